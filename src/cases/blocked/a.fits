SIMPLE  =                    T                                                  BITPIX  =                   16                                                  NAXIS   =                    2                                                  NAXIS1  =                  192                                                  NAXIS2  =                  160                                                  EXPTIME =                   60                                                  DATE-OBS= '2027-01-06T21:00:00'                                                 END                                                                                                                                                                                                                                                                                                                                                                                                                                                                                                                                                                                                                                                                                                                                                                                                                                                                                                                                                                                                                                                                                                                                                                                                                                                                                                                                                                                                                                                                                                                                                                                                                                                                                                                                                                                                                                                                                                                                                                                                                                                                                                                                                                                                                                                                                                                                                                                                              Y Y E Y Y Y Y Y Y E E Y E E Y E Y E E Y Y E Y Y Y E Y Y Y E E E Y E Y Y E Y E E E E E Y E E Y Y E Y Y E Y E Y Y E Y Y E Y E E E E Y Y E E E E E E Y Y E E Y Y Y Y Y E Y E Y Y E E E Y E E Y E Y Y E E E E E E E E E E Y E Y E E E E E E Y E E E Y E Y E E E Y Y Y E E Y E E Y E Y Y Y E E E E E Y Y E Y E E Y Y Y Y Y Y E E Y E Y E Y E E Y Y Y Y E Y Y Y E E E Y E E E Y Y Y E Y Y E E Y E Y E Y Y E E Y Y Y Y E Y E E E E Y Y Y E E E E E E E E Y Y E E Y Y E E Y Y E Y E Y E E Y E E E E Y Y Y E Y Y Y Y E E Y Y E E E Y Y Y Y E Y E E Y E E Y Y Y E Y E Y E E Y E E Y Y Y Y Y E E Y Y Y Y E Y E Y Y E Y Y E E Y E E E E E E Y E E Y Y Y Y E Y E Y E Y E Y E Y E E E Y E E Y Y Y E E E E E E Y Y Y E E Y E Y Y Y Y Y Y E E E Y Y Y E E Y E Y Y Y E E E E E E E Y E Y Y E E Y Y Y E E E Y E Y E E Y E E E E E E Y Y E Y Y E Y E Y Y E E Y E E E Y E E E Y Y Y E Y E E Y E Y Y Y Y Y E Y Y E E Y E E Y E Y E E Y E E Y E Y Y Y Y E E Y Y Y Y Y Y E E Y Y E E E E E Y E Y E E Y Y Y E Y Y E Y E E Y Y Y Y Y Y Y Y Y Y E Y E Y Y Y Y Y Y E Y Y Y E Y E Y Y Y E E E Y Y E Y Y E Y E E E Y Y Y Y Y E E Y E Y Y E E E E E E Y Y E Y E Y E Y Y E E E E Y E E E Y Y Y E Y Y Y E E E Y E E Y Y E Y E Y E E Y Y E E E E Y E Y Y Y Y E E E Y Y Y Y Y Y Y Y E E Y Y E E Y Y E E Y E Y E Y Y E Y Y Y Y E E E Y E E E E Y Y E E Y Y Y E E E E Y E Y Y E Y Y E E E Y E Y E Y Y E Y Y E E E E E Y Y E E E E Y E Y E E Y E E Y Y E Y Y Y Y Y Y E Y Y E E E E Y E Y E Y E Y E Y E Y Y Y E Y Y E E E Y Y Y Y Y Y E E E Y Y E Y E E E E E E Y Y Y E E E Y Y E Y E E E Y Y Y Y Y Y Y E Y E E Y Y E E E Y Y Y E Y E Y Y E Y Y Y Y Y Y E E Y E E Y E Y E E Y Y E Y Y Y E Y Y Y E E E Y E Y Y E Y E E E E E Y E E Y Y E Y Y E Y E Y Y E Y Y E Y E E E E Y Y E E E E E E Y Y E E Y Y Y Y Y E Y E Y Y E E E Y E E Y E Y Y E E E E E E E E E E Y E Y E E E E E E Y E E E Y E Y E E E Y Y Y E E Y E E Y E Y Y Y E E E E E Y Y E Y E E Y Y Y Y Y Y E E Y E Y E Y E E Y Y Y Y E Y Y Y E E E Y E E E Y Y Y E Y Y E E Y E Y E Y Y E E Y Y Y Y E Y E E E E Y Y Y E E E E E E E E Y Y E E Y Y E E Y Y E Y E Y E E Y E E E E Y Y Y E Y Y Y Y E E Y Y E E E Y Y Y Y E Y E E Y E E Y Y Y E Y E Y E E Y E E Y Y Y Y Y E E Y Y Y Y E Y E Y Y E Y Y E E Y E E E E E E Y E E Y Y Y Y E Y E Y E Y E Y E Y E E E Y E E Y Y Y E E E E E E Y Y Y E E Y E Y Y Y Y Y Y E E E Y Y Y E E Y E Y Y Y E E E E E E E Y E Y Y E E Y Y Y E E E Y E Y E E Y E E E E E E Y Y E Y Y E Y E Y Y E E Y E E E Y E E E Y Y Y E Y E E Y E Y Y Y Y Y E Y Y E E Y E E Y E Y E E Y E E Y E Y Y Y Y E E Y Y Y Y Y Y E E Y Y E E E E E Y E Y E E Y Y Y E Y Y E Y E E Y Y Y Y Y Y Y Y Y Y E Y E Y Y Y Y Y Y E Y Y Y E Y E Y Y Y E E E Y Y E Y Y E Y E E E Y Y Y Y Y E E Y E Y Y E E E E E E Y Y E Y E Y E Y Y E E E E Y E E E Y Y Y E Y Y Y E E E Y E E Y Y E Y E Y E E Y Y E E E E Y E Y Y Y Y E E E Y Y Y Y Y Y Y Y E E Y Y E E Y Y E E Y E Y E Y Y E Y Y Y Y E E E Y E E E E Y Y E E Y Y Y E E E E Y E Y Y E Y Y E E E Y E Y E Y Y E Y Y E E E E E Y Y E E E E Y E Y E E Y E E Y Y E Y Y Y Y Y Y E Y Y E E E E Y E Y E Y E Y E Y E Y Y Y E Y Y E E E Y Y Y Y Y Y E E E Y Y E Y E E E E E E Y Y Y E E E Y Y E Y E E E Y Y Y Y Y Y Y E Y E E Y Y E E E Y Y Y E Y E Y Y E Y Y Y Y Y Y E E Y E E Y E Y E E Y Y E Y Y Y E Y Y Y E E E Y E Y Y E Y E E E E E Y E E Y Y E Y Y E Y E Y Y E Y Y E Y E E E E Y Y E E E E E E Y Y E E Y Y Y Y Y E Y E Y Y E E E Y E E Y E Y Y E E E E E E E E E E Y E Y E E E E E E Y E E E Y E Y E E E Y Y Y E E Y E E Y E Y Y Y E E E E E Y Y E Y E E Y Y Y Y Y Y E E Y E Y E Y E E Y Y Y Y E Y Y Y E E E Y E E E Y Y Y E Y Y E E Y E Y E Y Y E E Y Y Y Y E Y E E E E Y Y Y E E E E E E E E Y Y E E Y Y E E Y Y E Y E Y E E Y E E E E Y Y Y E Y Y Y Y E E Y Y E E E Y Y Y Y E Y E E Y E E Y Y Y E Y E Y E E Y E E Y Y Y Y Y E E Y Y Y Y E Y E Y Y E Y Y E E Y E E E E E E Y E E Y Y Y Y E Y E Y E Y E Y E Y E E E Y E E Y Y Y E E E E E E Y Y Y E E Y E Y Y Y Y Y Y E E E Y Y Y E E Y E Y Y Y E E E E E E E Y E Y Y E E Y Y Y E E E Y E Y E E Y E E E E E E Y Y E Y Y G ^ M ^ [ E E Y E E E Y E E E Y Y Y E Y E E Y E Y Y Y Y Y E Y Y E E Y E E Y E Y E E Y E E Y E Y Y Y Y E E Y Y Y Y Y Y E E Y Y E E E E E Y E Y E E Y Y Y E Y Y E Y E E Y Y Y Y Y Y Y Y Y Y E Y E Y Y Y Y Y Y E Y Y Y E Y E Y Y Y E E E Y Y E Y Y E Y E E E Y Y Y Y Y E E Y E Y Y E E E E E E Y Y E Y E Y E Y Y E E E E Y E E E Y Y Y E Y Y Y E E E Y E E Y Y E Y E Y E E Y Y E E E E Y E Y Y Y ] ` ~!  ~ t ] Y Y Y Y Y E E Y Y E E Y Y E E Y E Y E Y Y E Y Y Y Y E E E Y E E E E Y Y E E Y Y Y E E E E Y E Y Y E Y Y E E E Y E Y E Y Y E Y Y E E E E E Y Y E E E E Y E Y E E Y E E Y Y E Y Y Y Y Y Y E Y Y E E E E Y E Y E Y E Y E Y E Y Y Y E Y Y E E E Y Y Y Y Y Y E E E Y Y E Y E E E E E E Y Y Y E E E Y Y E Y E E E Y Y Y Y Y Y Y E Y E E Y Y E E E Y Y Y E Y E Y Y E Y Y Y Y Y Y E E Y G `!.# $~# !  t [ E Y Y Y E Y Y Y E E E Y E Y Y E Y E E E E E Y E E Y [ K b _ G Y E Y Y E Y Y E Y E E E E Y Y E E E E E E Y Y E E Y Y Y Y Y E Y E Y Y E E E Y E E Y E Y Y E E E E E E E E E E Y E Y E E E E E E Y E E E Y E Y E E E Y Y Y E E Y E E Y E Y Y Y E E E E E Y Y E Y E E Y Y Y Y Y Y E E Y E Y E Y E E Y Y Y Y E Y Y Y E E E Y E E E Y Y Y E Y Y E E Y E Y E Y Y E E Y Y Y Y E Y E E J ~#2* / * #  ~ J E E E E Y Y E E Y Y E E Y Y E Y E Y E E Y E E E E ] y ~!  ~ y ] Y E E Y Y E E E Y Y Y Y E Y E E Y E E Y Y Y E Y E Y E E Y E E Y Y Y Y Y E E Y Y Y Y E Y E Y Y E Y Y E E Y E E E E E E Y E E Y Y Y Y E Y E Y E Y E Y E Y E E E Y E E Y Y Y E E E E E E Y Y Y G M e M [ Y Y Y Y Y E E E Y Y Y E E Y E Y Y Y E E E E E E E Y E Y Y E E Y Y Y E E E Y E Y E E Y E E E E E E Y Y E a! $~/ 6f/ $~!  M Y E E E Y E E E Y Y Y E Y E E Y E Y Y Y Y Y E Y [ e!;#~%8#~!O e [ E E Y E E Y E Y Y Y Y E E Y Y Y Y Y Y E E Y Y E E E E F ^ M ^ F E Y Y Y E Y Y E Y E E Y Y Y Y Y Y Y Y Y Y E Y E Y Y Y Y Y Y E Y Y Y E Y E Y Y Y E E E Y Y E Y Y E Y E E E Y Y Y Y Y E E ^ n! !.!  n J E E E Y Y E Y E Y E Y Y E E E E Y E E E Y Y Y E Y Y Y E E E Y E E Y Y E Y E Y E E Y Y E E E E Y E Y Y ^ ~# * / * #2 ~ ^ Y Y Y Y E E Y Y E E Y Y E E Y E Y E Y Y E Y Y Y _ ~#~+~1J+~#~ ~ K Y Y E E Y Y Y E E E E Y E Y Y E Y Y E E E Y E Y E Y \ _ ~!  ~ _ H E E Y Y E E E E Y E Y E E Y E E Y Y E Y Y Y Y Y Y E Y Y E E E E Y E Y E Y E Y E Y E Y Y Y E Y Y E E E Y Y Y Y Y Y E G n!~$~&~$~!~ n G E E E Y Y Y E E E Y Y E Y E E E Y Y Y Y Y Y Y E Y E E Y Y E E E Y Y Y E Y E Y Y E Y Y Y Y Y Y E E Y G `!.# $~# !  t [ E Y Y Y E Y Y Y E E E Y E Y Y E Y E E E E E Y E N! %L16: 1J%8!  N Y Y E Y Y E Y E E E E Y Y E E E E E E Y Y E E Y Y Z s!$# $r# !$ s F E E Y E E Y E Y Y E E E E E E E E E E Y E Y E E E E E E Y E E E Y E Y E E E Y Y Y E E Y E E Y E Y Y Y E E E E E Y a! $~/ 6s/ $~!  a Y Y E E Y E Y E Y E E Y Y Y Y E Y Y Y E E E Y E E E Y Y Y E Y Y E E Y E Y E Y Y E E Y Y Y Y E Y E E E I t ~!  ~ ` I E E E E E Y Y E E Y Y E E Y Y E Y E Y E E Y E E E K ~#~+~16+~#~ ~ _ E E Y Y E E E Y Y Y Y E Y E E Y E E Y Y Y E Y E Y J ~# )~.J)~#  ~ ^ Y E E Y Y Y Y E Y E Y Y E Y Y E E Y E E E E E E Y E E Y Y Y Y E Y E Y E Y E Y E Y E E E Y E E Y Y Y E E E E E E Y e!.&~6sA~6s' !. e Y Y Y E E E Y Y Y E E Y E Y Y Y E E E E E E E Y E Y Y E E Y Y Y E E E Y E Y E E Y E E E E E E Y Y E Y Y G ^ M ^ [ E E Y E E E Y E E E Y Y Y E Y E E Y E Y Y Y Y Y E Y [ e!;#~%8#~!O e [ E E Y E E Y E Y Y Y Y E E Y Y Y Y Y Y E E Y Y E E M ~$^.^5f.^$^ ~ a Y Y E Y Y E Y E E Y Y Y Y Y Y Y Y Y Y E Y E Y Y Y Y Y Y E Y Y Y E Y E Y Y Y E E E Y Y E Y Y E Y E E E Y Y Y Y Y E M! $~/ 6~/ $~!  M E E Y Y E Y E Y E Y Y E E E E Y E E E Y Y Y E Y Y Y E E E Y E E Y Y E Y E Y E E Y Y E E E E Y E Y Y Y Y E E E Y Y Y Y Y Y Y Y E E Y Y E E Y Y E E Y E Y E Y Y E Y Y Y Y I e ~!  ~ e I E Y Y E E Y Y Y E E E E Y E Y Y E Y Y E E E Y E Y E ^ ~# )~.^)~#  ~ J E Y Y E E E E Y E Y E E Y E E Y Y E Y Y Y Y Y Y E Y Y E E E E Y E Y E Y E Y E Y E Y Y Y E Y Y E E E Y Y Y Y Y Y E G n!~$~&~$~!~ n G E E E Y Y Y E E E Y Y E Y E E E Y Y Y Y Y Y Y E Y E E Y Y E E E Y Y Y E Y E Y Y E Y Y Y Y Y Y E E Y E E Y E Y E E Y Y E Y Y Y E Y Y Y E E E Y E Y Y E Y E E E E E Y E E Y [ K b _ G Y E Y Y E Y Y E Y E E E E Y Y E E E E E E Y Y E E Y Y Z s!$# $r# !$ s F E E Y E E Y E Y Y E E E E E E E E E E Y E Y E E E E E E Y E E E Y E Y E E E Y Y Y E E Y E E Y E Y Y Y E E E E E Y Y J ~! ! !  ~ ^ Y Y Y E E Y E Y E Y E E Y Y Y Y E Y Y Y E E E Y E E E Y Y Y E Y Y E E Y E Y E Y Y E E Y Y Y Y E Y E E E E Y Y Y E E E E E E E E Y Y E E Y Y E E Y Y E Y E Y E E Y E E E E Y Y Y E Y Y Y Y E E Y Y E E E Y Y Y Y E Y E E Y E E Y Y Y E Y E Y E H s ~ ~ ~ s \ Y Y E E Y Y Y Y E Y E Y Y E Y Y E E Y E E E E E E Y E E Y Y Y Y E Y E Y E Y E Y E Y E E E Y E E Y Y Y E E E E E E Y Y Y G M e M [ Y Y Y Y Y E E E Y Y Y E E Y E Y Y Y E E E E E E E Y E Y Y E E Y Y Y E E E Y E Y E E Y E E E E E E Y Y E Y Y E Y E Y Y E E Y E E E Y E E E Y Y Y E Y E E Y E Y Y Y Y Y E Y Y E E Y E E Y E Y E E Y E E Y E Y Y Y Y E E Y Y Y Y Y Y E E Y Y E E E E F ^ M ^ F E Y Y Y E Y Y E Y E E Y Y Y Y Y Y Y Y Y Y E Y E Y Y Y Y Y Y E Y Y Y E Y E Y Y Y E E E Y Y E Y Y E Y E E E Y Y Y Y Y E E Y E Y Y E E E E E E Y Y E Y E Y E Y Y E E E E Y E E E Y Y Y E Y Y Y E E E Y E E Y Y E Y E Y E E Y Y E E E E Y E Y Y Y Y E E E Y Y Y Y Y Y Y Y E E Y Y E E Y Y E E Y E Y E Y Y E Y Y Y Y E E E Y E E E E Y Y E E Y Y Y E E E E Y E Y Y E Y Y E E E Y E Y E Y Y E Y Y E E E E E Y Y E E E E Y E Y E E Y E E Y Y E Y Y Y Y Y Y E Y Y E E E E Y E Y E Y E Y E Y E Y Y Y E Y Y E E E Y Y Y Y Y Y E E E Y Y E Y E E E E E E Y Y Y E E E Y Y E Y E E E Y Y Y Y Y Y Y E Y E E Y Y E E E Y Y Y E Y E Y Y E Y Y Y Y Y Y E E Y E E Y E Y E E Y Y E Y Y Y E Y Y Y E E E Y E Y Y E Y E E E E E Y E E Y Y E Y Y E Y E Y Y E Y Y E Y E E E E Y Y E E E E E E Y Y E E Y Y Y Y Y E Y E Y Y E E E Y E E Y E Y Y E E E E E E E E E E Y E Y E E E E E E Y E E E Y E Y E E E Y Y Y E E Y E E Y E Y Y Y E E E E E Y Y E Y E E Y Y Y Y Y Y E E Y E Y E Y E E Y Y Y Y E Y Y Y E E E Y E E E Y Y Y E Y Y E E Y E Y E Y Y E E Y Y Y Y E Y E E E E Y Y Y E E E E E E E E Y Y E E Y Y E E Y Y E Y E Y E E Y E E E E Y Y Y E Y Y Y Y E E Y Y E E E Y Y Y Y E Y E E Y E E Y Y Y E Y E Y E E Y E E Y Y Y Y Y E E Y Y Y Y E Y E Y Y E Y Y E E Y E E E E E E Y E E Y Y Y Y E Y E Y E Y E Y E Y E E E Y E E Y Y Y E E E E E E Y Y Y E E Y E Y Y Y Y Y Y E E E Y Y Y E E Y E Y Y Y E E E E E E E Y E Y Y E E Y Y Y E E E Y E Y E E Y E E E E E E Y Y E Y Y E Y E Y Y E E Y E E E Y E E E Y Y Y E Y E E Y E Y Y Y Y Y E Y Y E E Y E E Y E Y E E Y E E Y E Y Y Y Y E E Y Y Y Y Y Y E E Y Y E E E E E Y E Y E E Y Y Y E Y Y E Y E E Y Y Y Y Y Y Y Y Y Y E Y E Y Y Y Y Y Y E Y Y Y E Y E Y Y Y E E E Y Y E Y Y E Y E E E Y Y Y Y Y E E Y E Y Y E E E E E E Y Y E Y E Y E Y Y E E E E Y E E E Y Y Y E Y Y Y E E E Y E E Y Y E Y E Y E E Y Y E E E E Y E Y Y Y Y E E E Y Y Y Y Y Y Y Y E E Y Y E E Y Y E E Y E Y E Y Y E Y Y Y Y E E E Y E E E E Y Y E E Y Y Y E E E E Y E Y Y E Y Y E E E Y E Y E Y Y E Y Y E E E E E Y Y E E E E Y E Y E E Y E E Y Y E Y Y Y Y Y Y E Y Y E E E E Y E Y E Y E Y E Y E Y Y Y E Y Y E E E Y Y Y Y Y Y E E E Y Y E Y E E E E E E Y Y Y E E E Y Y E Y E E E Y Y Y Y Y Y Y E Y E E Y Y E E E Y Y Y E Y E Y Y E Y Y Y Y Y Y E E Y E E Y E Y E E Y Y E Y Y Y E Y Y Y E E E Y E Y Y E Y E E E E E Y E E Y Y E Y Y E Y E Y Y E Y Y E Y E E E E Y Y E E E E E E Y Y E E Y Y Y Y Y E Y E Y Y E E E Y E E Y E Y Y E E E E E E E E E E Y E Y E E E E E E Y E E E Y E Y E E E Y Y Y E E Y E E Y E Y Y Y E E E E E Y Y E Y E E Y Y Y Y Y Y E E Y E Y E Y E E Y Y Y Y E Y Y Y E E E Y E E E Y Y Y E Y Y E E Y E Y E Y Y E E Y Y Y Y E Y E E E E Y Y Y E E E E E E E E Y Y E E Y Y E E Y Y E Y E Y E E Y E E E E Y Y Y E Y Y Y Y E E Y Y E E E Y Y Y Y E Y E E Y E E Y Y Y E Y E Y E E Y E E Y Y Y Y Y E E Y Y Y Y E Y E Y Y E Y Y E E Y E E E E E E Y E E Y Y Y Y E Y E Y E Y E Y E Y E E E Y E E Y Y Y E E E E E E Y Y Y E E Y E Y Y Y Y Y Y E E E Y Y Y E E Y E Y Y Y E E E E E E E Y E Y Y E E Y Y Y E E E Y E Y E E Y E E E E E E Y Y E Y Y E Y E Y Y E E Y E E E Y E E E Y Y Y E Y E E Y E Y Y Y Y Y E Y Y E E Y E E Y E Y E E Y E E Y E Y Y Y Y E E Y Y Y Y Y Y E E Y Y E E E E E Y E Y E E Y Y Y E Y Y E Y E E Y Y Y Y Y Y Y Y Y Y E Y E Y Y Y Y Y Y E Y Y Y E Y E Y Y Y E E E Y Y E Y Y E Y E E E Y Y Y Y Y E E Y E Y Y E E E E E E Y Y E Y E Y E Y Y E E E E Y E E E Y Y Y E Y Y Y E E E Y E E Y Y E Y E Y E E Y Y E E E E Y E Y Y Y Y E E E Y Y Y Y Y Y Y Y E E Y Y E E Y Y E E Y E Y E Y Y E Y Y Y Y E E E Y E E E E Y Y E E Y Y Y E E E E Y E Y Y E Y Y E E E Y E Y E Y Y E Y Y E E E E E Y Y E E E E Y E Y E E Y E E Y Y E Y Y Y Y Y Y E Y Y E E E E Y E Y E Y E Y E Y E Y Y Y E Y Y E E E Y Y Y Y Y Y E E E Y Y E Y E E E E E E Y Y Y E E E Y Y E Y E E E Y Y Y Y Y Y Y E Y E E Y Y E E E Y Y Y E Y E Y Y E Y Y Y Y Y Y E E Y E E Y E Y E E Y Y E Y Y Y E Y Y Y E E E Y E Y Y E Y E E E E E Y E E Y Y E Y Y E Y E Y Y E Y Y E Y E E E E Y Y E E E E E E Y Y E E Y Y Y Y Y E Y E Y Y E E E Y E E Y E Y Y E E E E E E E E E E Y E Y E E E E E E Y E E E Y E Y E E E Y Y Y E E Y E E Y E Y Y Y E E E E E Y Y E Y E E Y Y Y Y Y Y E E Y E Y E Y E E Y Y Y Y E Y Y Y E E E Y E E E Y Y Y E Y Y E E Y E Y E Y Y E E Y Y Y Y E Y E E E E Y Y Y E E E E E E E E Y Y E E Y Y E E Y Y E Y E Y E E Y E E E E Y Y Y E Y Y Y Y E E Y Y E E E Y Y Y Y E Y E E Y E E Y Y Y E Y E Y E E Y E E Y Y Y Y Y E E Y Y Y Y E Y E Y Y E Y Y E E Y E E E E E E Y E E Y Y Y Y E Y E Y E Y E Y E Y E E E Y E E Y Y Y E E E E E E Y Y Y E E Y E Y Y Y Y Y Y E E E Y Y Y E E Y E Y Y Y E E E E E E E Y E Y Y E E Y Y Y E E E Y E Y E E Y E E E E E E Y Y E Y Y E Y E Y Y E E Y E E E Y E E E Y Y Y E Y E E Y E Y Y Y Y Y E Y Y E E Y E E Y E Y E E Y E E Y E Y Y Y Y E E Y Y Y Y Y Y E E Y Y E E E E E Y E Y E E Y Y Y E Y Y E Y E E Y Y Y Y Y Y Y Y Y Y E Y E Y Y Y Y Y Y E Y Y Y E Y E Y Y Y E E E Y Y E Y Y E Y E E E Y Y Y Y Y E E Y E Y Y E E E E E E Y Y E Y E Y E Y Y E E E E Y E E E Y Y Y E Y Y Y E E E Y E E Y Y E Y E Y E E Y Y E E E E Y E Y Y Y Y E E E Y Y Y Y Y Y Y Y E E Y Y E E Y Y E E Y E Y E Y Y E Y Y Y Y E E E Y E E E E Y Y E E Y Y Y E E E E Y E Y Y E Y Y E E E Y E Y E Y Y E Y Y E E E E E Y Y E E E E Y E Y E E Y E E Y Y E Y Y Y Y Y Y E Y Y E E E E Y E Y E Y E Y E Y E Y Y Y E Y Y E E E Y Y Y Y Y Y E E E Y Y E Y E E E E E E Y Y Y E E E Y Y E Y E E E Y Y Y Y Y Y Y E Y E E Y Y E E E Y Y Y E Y E Y Y E Y Y Y Y Y Y E E Y E E Y E Y E E Y Y E Y Y Y E Y Y Y E E E Y E Y Y E Y E E E E E Y E E Y Y E Y Y E Y E Y Y E Y Y E Y E E E E Y Y E E E E E E Y Y E E Y Y Y Y Y E Y E Y Y E E E Y E E Y E Y Y E E E E E E E E E E Y E Y E E E E E E Y E E E Y E Y E E E Y Y Y E E Y E E Y E Y Y Y E E E E E Y Y E Y E E Y Y Y Y Y Y E E Y E Y E Y E E Y Y Y Y E Y Y Y E E E Y E E E Y Y Y E Y Y E E Y E Y E Y Y E E Y Y Y Y E Y E E E E Y Y Y E E E E E E E E Y Y E E Y Y E E Y Y E Y E Y E E Y E E E E Y Y Y E Y Y Y Y E E Y Y E E E Y Y Y Y E Y E E Y E E Y Y Y E Y E Y E E Y E E Y Y Y Y Y E E Y Y Y Y E Y E Y Y E Y Y E E Y E E E E E E Y E E Y Y Y Y E Y E Y E Y E Y E Y E E E Y E E Y Y Y E E E E E E Y Y Y E E Y E Y Y Y Y Y Y E E E Y Y Y E E Y E Y Y Y E E E E E E E Y E Y Y E E Y Y Y E E E Y E Y E E Y E E E E E E Y Y E Y Y E Y E Y Y E E Y E E E Y E E E Y Y Y E Y E E Y E Y Y Y Y Y E Y Y E E Y E E Y E Y E E Y E E Y E Y Y Y Y E E Y Y Y Y Y Y E E Y Y E E E E E Y E Y E E Y Y Y E Y Y E Y E E Y Y Y Y Y Y Y Y Y Y E Y E Y Y Y Y Y Y E Y Y Y E Y E Y Y Y E E E Y Y E Y Y E Y E E E Y Y Y Y Y E E Y E Y Y E E E E E E Y Y E Y E Y E Y Y E E E E Y E E E Y Y Y E Y Y Y E E E Y E E Y Y E Y E Y E E Y Y E E E E Y E Y Y Y Y E E E Y Y Y Y Y Y Y Y E E Y Y E E Y Y E E Y E Y E Y Y E Y Y Y Y E E E Y E E E E Y Y E E Y Y Y E E E E Y E Y Y E Y Y E E E Y E Y E Y Y E Y Y E E E E E Y Y E E E E Y E Y E E Y E E Y Y E Y Y Y Y Y Y E Y Y E E E E Y E Y E Y E Y E Y E Y Y Y E Y Y E E E Y Y Y Y Y Y E E E Y Y E Y E E E E E E Y Y Y E E E Y Y E Y E E E Y Y Y Y Y Y Y E Y E E Y Y E E E Y Y Y E Y E Y Y E Y Y Y Y Y Y E E Y E E Y E Y E E Y Y E Y Y Y E Y Y Y E E E Y E Y Y E Y E E E E E Y E E Y Y E Y Y E Y E Y Y E Y Y E Y E E E E Y Y E E E E E E Y Y E E Y Y Y Y Y E Y E Y Y E E E Y E E Y E Y Y E E E E E E E E E E Y E Y E E E E E E Y E E E Y E Y E E E Y Y Y E E Y E E Y E Y Y Y E E E E E Y Y E Y E E Y Y Y Y Y Y E E Y E Y E Y E E Y Y Y Y E Y Y Y E E E Y E E E Y Y Y E Y Y E E Y E Y E Y Y E E Y Y Y Y E Y E E E E Y Y Y E E E E E E E E Y Y E E Y Y E E Y Y E Y E Y E E Y E E E E Y Y Y E Y Y Y Y E E Y Y E E E Y Y Y Y E Y E E Y E E Y Y Y E Y E Y E E Y E E Y Y Y Y Y E E Y Y Y Y E Y E Y Y E Y Y E E Y E E E E E E Y E E Y Y Y Y E Y E Y E Y E Y E Y E E E Y E E Y Y Y E E E E E E Y Y Y E E Y E Y Y Y Y Y Y E E E Y Y Y E E Y E Y Y Y E E E E E E E Y E Y Y E E Y Y Y E E E Y E Y E E Y E E E E E E Y Y E Y Y E Y E Y Y E E Y E E E Y E E E Y Y Y E Y E E Y E Y Y Y Y Y E Y Y E E Y E E Y E Y E E Y E E Y E Y Y Y Y E E Y Y Y Y Y Y E E Y Y E E E E E Y E Y E E Y Y Y E Y Y E Y E E Y Y Y Y Y Y Y Y Y Y E Y E Y Y Y Y Y Y E Y Y Y E Y E Y Y Y E E E Y Y E Y Y E Y E E E Y Y Y Y Y E E Y E Y Y E E E E E E Y Y E Y E Y E Y Y E E E E Y E E E Y Y Y E Y Y Y E E E Y E E Y Y E Y E Y E E Y Y E E E E Y E Y Y Y Y E E E Y Y Y Y Y Y Y Y E E Y Y E E Y Y E E Y E Y E Y Y E Y Y Y Y E E E Y E E E E Y Y E E Y Y Y E E E E Y E Y Y E Y Y E E E Y E Y E Y [ L c ` G E E E E Y Y E E E E Y E Y E E Y E E Y Y E Y Y Y Y Y Y E Y Y E E E E Y E Y E Y E Y E Y E Y Y Y E Y Y E E E Y Y Y Y Y Y E E E Y Y E Y E E E E E E Y Y Y E E E Y Y E Y E E E Y Y Y Y Y Y Y E Y E E Y Y E E E Y Y Y E Y E Y Y E Y Y Y Y Y Y E E Y E E Y E Y E E Y Y E Y Y Y E Y Y Y E E E Y E Y Y E Y E E E E E Y E E Y Y E Y Y E Y E Y Y E Y Y E Y E E E E Y Y E E E E E E Y Y E E Y Y ] { ~!  ~ g ] Y E E E Y E E Y E Y Y E E E E E E E E E E Y E Y E E E E E E Y E E E Y E Y E E E Y Y Y E E Y E E Y E Y Y Y E E E E E Y Y E Y E E Y Y Y Y Y Y E E Y E Y E Y E E Y Y Y Y E Y Y Y E E E Y E E E Y Y Y E Y Y E E Y E Y E Y Y E E Y Y Y Y E Y E E E E Y Y Y E G M P M G E E Y Y E E Y Y E E Y Y E Y E Y E E Y E E E E Y Y Y E Y Y Y Y E E Y Y E E E Y Y Y Y E Y E E Y E E Y Y Y E Y E [ g!Q$ %~$ !e { [ Y Y E E Y Y Y Y E Y E Y Y E Y Y E E Y E E E E E E Y E E Y Y Y Y E Y E Y E Y E Y E Y E E E Y E E Y Y Y E E E E E E Y Y Y E E Y E Y Y Y Y Y Y E E E Y Y Y E E Y E Y Y Y E E E E E E E Y E Y Y E E Y Y Y E E E Y E Y E E Y E E E E E E Y Y E Y Y E Y E ^ ~ ~! !  l J E Y E E E Y Y Y E Y E E Y E Y Y Y Y Y E Y Y E E Y E E Y E Y E E Y E E Y E Y Y Y Y E E Y Y Y Y Y Y E E Y Y E L ~$ ,~3 ,~$  ~ L Y Y Y E Y Y E Y E E Y Y Y Y Y Y Y Y Y Y E Y E Y Y Y Y Y Y E Y Y Y E Y E Y Y Y E E E Y Y E Y Y E Y E E E Y Y Y Y Y E E Y E [ ` P L G E E E Y Y E Y E Y E Y Y E E E E Y E E E Y Y Y E Y Y Y E E E Y E E Y Y E Y E Y E E Y Y E E E E Y E Y Y Y Y E E G ~!~$f&t$f!~ ~ [ E E Y Y E E Y Y E E Y E Y E Y Y E Y Y Y Y E E E [ K N K G Y Y E E Y Y Y E E E E Y E Y Y E Y Y E E E Y E Y O! %~2~<,3 %~!  O E E Y Y E E E E Y E Y E E Y E E Y Y E Y Y Y Y Y Y E Y Y E E E E Y E Y E Y E Y E Y E Y Y Y E Y Y E E E Y Y Y Y Y Y E E E ^ } ~!  ~ i J E E E Y Y Y E E E Y Y E Y E E E Y Y Y Y Y Y Y E Y E E Y Y E E E Y Y Y E Y E Y Y E Y Y Y Y Y Y E E Y E E Y E a ~$R.85@.$$f!  a E Y Y Y E E E Y E Y Y E Y E E E E E Y E E Y Y I y ~!  ~ e ] Y E Y Y E Y E E E E Y Y E E E E E E Y Y E E Y ` ~$ ,~2~,~$  ~ ` E E E Y E E Y E Y Y E E E E E E E E E E Y E Y E E E E E E Y E E E Y E Y E E E Y Y Y E E Y E E Y E Y Y Y E E E E E Y Y G }!\$ & $ !p } [ Y E E Y E Y E Y E E Y Y Y Y E Y Y Y E E E Y E E E Y Y Y E Y Y E E Y E Y E Y Y E E Y Y Y Y E Y E E E E Y Y d! &`5,?~5,&`!  P Y Y E E Y Y E E Y Y E Y E Y E E Y E E E E Y [ y!>#~%]#~!R e G Y Y E E E Y Y Y Y E Y E E Y E E Y Y Y E Y E [ g!Q$ %~$ !e { [ Y Y E E Y Y Y Y E Y E Y Y E Y Y E E Y E E E E E E Y E E Y Y Y Y E Y E Y E Y E Y E Y E E E Y E E Y Y Y E E E E E E Y Y ` ~$ -"3~-"$ !  ` Y Y E E E Y Y Y E E Y E Y Y Y E E E E E E E Y E Y Y E E Y Y Y E E E Y E Y E E Y E E E E E E Y Y E Y Y E Y M! $f.$5,.8$R ~ M Y E E E Y Y Y E Y E E Y E Y Y Y Y Y E Y Y E K ~#~+~1~+~#~ ~ K Y E E Y E Y Y Y Y E E Y Y Y Y Y Y E E Y Y E E I g ~!  ~ { I E Y Y Y E Y Y E Y E E Y Y Y Y Y Y Y Y Y Y E Y E Y Y Y Y Y Y E Y Y Y E Y E Y Y Y E E E Y Y E Y Y E Y E E E Y Y Y Y Y E E d! & 3~=O3~& !  P E Y Y E Y E Y E Y Y E E E E Y E E E Y Y Y E Y Y Y E E E Y E E Y Y E Y E Y E E Y Y E E E E Y E Y Y Y Y E E G ~!~$f&t$f!~ ~ [ E E Y Y E E Y Y E E Y E Y E Y Y E Y Y Y Y E N! %]1p:$1p%I!  b E E Y Y Y E E E E Y E Y Y E Y Y E E E Y E Y E Y [ L c ` G E E E E Y Y E E E E Y E Y E E Y E E Y Y E Y Y Y Y Y Y E Y Y E E E E Y E Y E Y E Y E Y E Y Y Y E Y Y E E E Y Y Y Y Y Y E E L! $ - 3~- $  ~ L E E Y Y Y E E E Y Y E Y E E E Y Y Y Y Y Y Y E Y E E Y Y E E E Y Y Y E Y E Y Y E Y Y Y Y Y Y E E Y E E Y E Y J l! !" ~ ~ ^ Y E Y Y Y E E E Y E Y Y E Y E E E E E Y E E Y _ ~#~+~1p+~#~ ~ _ E Y Y E Y E E E E Y Y E E E E E E Y Y E E Y Y Y Y Y E Y E Y Y E E E Y E E Y E Y Y E E E E E E E E E E Y E Y E E E E E E Y E E E Y E Y E E E Y Y Y E E Y E E Y E Y Y Y E E E E E Y Y G }!\$ & $ !p } [ Y E E Y E Y E Y E E Y Y Y Y E Y Y Y E E E Y E E E Y Y Y E Y Y E E Y E Y E Y Y E E Y Y Y Y E Y E E E E Y Y Y E G M P M G E E Y Y E E Y Y E E Y Y E Y E Y E E Y E E E E Y [ y!>#~%]#~!R e G Y Y E E E Y Y Y Y E Y E E Y E E Y Y Y E Y E Y E E Y E E Y Y Y Y Y E E Y Y Y Y E Y E Y Y E Y Y E E Y E E E E E E Y E E Y Y Y Y E Y E Y E Y E Y E Y E E E Y E E Y Y Y E E E E E E Y Y Y J i! ! !  } ^ Y Y Y E E E Y Y Y E E Y E Y Y Y E E E E E E E Y E Y Y E E Y Y Y E E E Y E Y E E Y E E E E E E Y Y E Y Y E Y E Y Y E E Y E E E Y E E E Y Y Y E Y E E Y E Y Y Y Y Y E Y Y E E ] e ~!  ~ y I E Y E E Y E Y Y Y Y E E Y Y Y Y Y Y E E Y Y E E E E E Y E Y E E Y Y Y E Y Y E Y E E Y Y Y Y Y Y Y Y Y Y E Y E Y Y Y Y Y Y E Y Y Y E Y E Y Y Y E E E Y Y E Y Y E Y E E E Y Y Y Y Y E E Y E [ ` P L G E E E Y Y E Y E Y E Y Y E E E E Y E E E Y Y Y E Y Y Y E E E Y E E Y Y E Y E Y E E Y Y E E E E Y E Y Y Y Y E E E Y Y Y Y Y Y Y Y E E Y Y E E Y Y E E Y E Y E Y Y E Y Y Y Y E E E [ K N K G Y Y E E Y Y Y E E E E Y E Y Y E Y Y E E E Y E Y E Y Y E Y Y E E E E E Y Y E E E E Y E Y E E Y E E Y Y E Y Y Y Y Y Y E Y Y E E E E Y E Y E Y E Y E Y E Y Y Y E Y Y E E E Y Y Y Y Y Y E E E Y Y E Y E E E E E E Y Y Y E E E Y Y E Y E E E Y Y Y Y Y Y Y E Y E E Y Y E E E Y Y Y E Y E Y Y E Y Y Y Y Y Y E E Y E E Y E Y E E Y Y E Y Y Y E Y Y Y E E E Y E Y Y E Y E E E E E Y E E Y Y E Y Y E Y E Y Y E Y Y E Y E E E E Y Y E E E E E E Y Y E E Y Y Y Y Y E Y E Y Y E E E Y E E Y E Y Y E E E E E E E E E E Y E Y E E E E E E Y E E E Y E Y E E E Y Y Y E E Y E E Y E Y Y Y E E E E E Y Y E Y E E Y Y Y Y Y Y E E Y E Y E Y E E Y Y Y Y E Y Y Y E E E Y E E E Y Y Y E Y Y E E Y E Y E Y Y E E Y Y Y Y E Y E E E E Y Y Y E E E E E E E E Y Y E E Y Y E E Y Y E Y E Y E E Y E E E E Y Y Y E Y Y Y Y E E Y Y E E E Y Y Y Y E Y E E Y E E Y Y Y E Y E Y E E Y E E Y Y Y Y Y E E Y Y Y Y E Y E Y Y E Y Y E E Y E E E E E E Y E E Y Y Y Y E Y E Y E Y E Y E Y E E E Y E E Y Y Y E E E E E E Y Y Y E E Y E Y Y Y Y Y Y E E E Y Y Y E E Y E Y Y Y E E E E E E E Y E Y Y E E Y Y Y E E E Y E Y E E Y E E E E E E Y Y E Y Y E Y E Y Y E E Y E E E Y E E E Y Y Y E Y E E Y E Y Y Y Y Y E Y Y E E Y E E Y E Y E E Y E E Y E Y Y Y Y E E Y Y Y Y Y Y E E Y Y E E E E E Y E Y E E Y Y Y E Y Y E Y E E Y Y Y Y Y Y Y Y Y Y E Y E Y Y Y Y Y Y E Y Y Y E Y E Y Y Y E E E Y Y E Y Y E Y E E E Y Y Y Y Y E E Y E Y Y E E E E E E Y Y E Y E Y E Y Y E E E E Y E E E Y Y Y E Y Y Y E E E Y E E Y Y E Y E Y E E Y Y E E E E Y E Y Y Y Y E E E Y Y Y Y Y Y Y Y E E Y Y E E Y Y E E Y E Y E Y Y E Y Y Y Y E E E Y E E E E Y Y E E Y Y Y E E E E Y E Y Y E Y Y E E E Y E Y E Y Y E Y Y E E E E E Y Y E E E E Y E Y E E Y E E Y Y E Y Y Y Y Y Y E Y Y E E E E Y E Y E Y E Y E Y E Y Y Y E Y Y E E E Y Y Y Y Y Y E E E Y Y E Y E E E E E E Y Y Y E E E Y Y E Y E E E Y Y Y Y Y Y Y E Y E E Y Y E E E Y Y Y E Y E Y Y E Y Y Y Y Y Y E E Y E E Y E Y E E Y Y E Y Y Y E Y Y Y E E E Y E Y Y E Y E E E E E Y E E Y Y E Y Y E Y E Y Y E Y Y E Y E E E E Y Y E E E E E E Y Y E E Y Y Y Y Y E Y E Y Y E E E Y E E Y E Y Y E E E E E E E E E E Y E Y E E E E E E Y E E E Y E Y E E E Y Y Y E E Y E E Y E Y Y Y E E E E E Y Y E Y E E Y Y Y Y Y Y E E Y E Y E Y E E Y Y Y Y E Y Y Y E E E Y E E E Y Y Y E Y Y E E Y E Y E Y Y E E Y Y Y Y E Y E E E E Y Y Y E E E E E E E E Y Y E E Y Y E E Y Y E Y E Y E E Y E E E E Y Y Y E Y Y Y Y E E Y Y E E E Y Y Y Y E Y E E Y E E Y Y Y E Y E Y E E Y E E Y Y Y Y Y E E Y Y Y Y E Y E Y Y E Y Y E E Y E E E E E E Y E E Y Y Y Y E Y E Y E Y E Y E Y E E E Y E E Y Y Y E E E E E E Y Y Y E E Y E Y Y Y Y Y Y E E E Y Y Y E E Y E Y Y Y E E E E E E E Y E Y Y E E Y Y Y E E E Y E Y E E Y E E E E E E Y Y E Y Y E Y E Y Y E E Y E E E Y E E E Y Y Y E Y E E Y E Y Y Y Y Y E Y Y E E Y E E Y E Y E E Y E E Y E Y Y Y Y E E Y Y Y Y Y Y E E Y Y E E E E E Y E Y E E Y Y Y E Y Y E Y E E Y Y Y Y Y Y Y Y Y Y E Y E Y Y Y Y Y Y E Y Y Y E Y E Y Y Y E E E Y Y E Y Y E Y E E E Y Y Y Y Y E E Y E Y Y E E E E E E Y Y E Y E Y E Y Y E E E E Y E E E Y Y Y E Y Y Y E E E Y E E Y Y E Y E Y E E Y Y E E E E Y E Y Y Y Y E E E Y Y Y Y Y Y Y Y E E Y Y E E Y Y E E Y E Y E Y Y E Y Y Y Y E E E Y E E E E Y Y E E Y Y Y E E E E Y E Y Y E Y Y E E E Y E Y E Y Y E Y Y E E E E E Y Y E E E E Y E Y E E Y E E Y Y E Y Y Y Y Y Y E Y Y E E E E Y E Y E Y E Y E Y E Y Y Y E Y Y E E E Y Y Y Y Y Y E E E Y Y E Y E E E E E E Y Y Y E E E Y Y E Y E E E Y Y Y Y Y Y Y E Y E E Y Y E E E Y Y Y E Y E Y Y E Y Y Y Y Y Y E E Y E E Y E Y E E Y Y E Y Y Y E Y Y Y E E E Y E Y Y E Y E E E E E Y E E Y Y E Y Y E Y E Y Y E Y Y E Y E E E E Y Y E E E E E E Y Y E E Y Y Y Y Y E Y E Y Y E E E Y E E Y E Y Y E E E E E E E E E E Y E Y E E E E E E Y E E E Y E Y E E E Y Y Y E E Y E E Y E Y Y Y E E E E E Y Y E Y E E Y Y Y Y Y Y E E Y E Y E Y E E Y Y Y Y E Y Y Y E E E Y E E E Y Y Y E Y Y E E Y E Y E Y Y E E Y Y Y Y E Y E E E E Y Y Y E E E E E E E E Y Y E E Y Y E E Y Y E Y E Y E E Y E E E E Y Y Y E Y Y Y Y E E Y Y E E E Y Y Y Y E Y E E Y E E Y Y Y E Y E Y E E Y E E Y Y Y Y Y E E Y Y Y Y E Y E Y Y E Y Y E E Y E E E E E E Y E E Y Y Y Y E Y E Y E Y E Y E Y E E E Y E E Y Y Y E E E E E E Y Y Y E E Y E Y Y Y Y Y Y E E E Y Y Y E E Y E Y Y Y E E E E E E E Y E Y Y E E Y Y Y E E E Y E Y E E Y E E E E E E Y Y E Y Y E Y E Y Y E E Y E E E Y E E E Y Y Y E Y E E Y E Y Y Y Y Y E Y Y E E Y E E Y E Y E E Y E E Y E Y Y Y Y E E Y Y Y Y Y Y E E Y Y E E E E E Y E Y E E Y Y Y E Y Y E Y E E Y Y Y Y Y Y Y Y Y Y E Y E Y Y Y Y Y Y E Y Y Y E Y E Y Y Y E E E Y Y E Y Y E Y E E E Y Y Y Y Y E E Y E Y Y E E E E E E Y Y E Y E Y E Y Y E E E E Y E E E Y Y Y E Y Y Y E E E Y E E Y Y E Y E Y E E Y Y E E E E Y E Y Y Y Y E E E Y Y Y Y Y Y Y Y E E Y Y E E Y Y E E Y E Y E Y Y E Y Y Y Y E E E Y E E E E Y Y E E Y Y Y E E E E Y E Y Y E Y Y E E E Y E Y E Y Y E Y Y E E E E E Y Y E E E E Y E Y E E Y E E Y Y E Y Y Y Y Y Y E Y Y E E E E Y E Y E Y E Y E Y E Y Y Y E Y Y E E E Y Y Y Y Y Y E E E Y Y E Y E E E E E E Y Y Y E E E Y Y E Y E E E Y Y Y Y Y Y Y E Y E E Y Y E E E Y Y Y E Y E Y Y E Y Y Y Y Y Y E E Y E E Y E Y E E Y Y E Y Y Y E Y Y Y E E E Y E Y Y E Y E E E E E Y E E Y Y E Y Y E Y E Y Y E Y Y E Y E E E E Y Y E E E E E E Y Y E E Y Y Y Y Y E Y E Y Y E E E Y E E Y E Y Y E E E E E E E E E E Y E Y E E E E E E Y E E E Y E Y E E E Y Y Y E E Y E E Y E Y Y Y E E E E E Y Y E Y E E Y Y Y Y Y Y E E Y E Y E Y E E Y Y Y Y E Y Y Y E E E Y E E E Y Y Y E Y Y E E Y E Y E Y Y E E Y Y Y Y E Y E E E E Y Y Y E E E E E E E E Y Y E E Y Y E E Y Y E Y E Y E E Y E E E E Y Y Y E Y Y Y Y E E Y Y E E E Y Y Y Y E Y E E Y E E Y Y Y E Y E Y E E Y E E Y Y Y Y Y E E Y Y Y Y E Y E Y Y E Y Y E E Y E E E E E E Y E E Y Y Y Y E Y E Y E Y E Y E Y E E E Y E E Y Y Y E E E E E E Y Y Y E E Y E Y Y Y Y Y Y E E E Y Y Y E E Y E Y Y Y E E E E E E E Y E Y Y E E Y Y Y E E E Y E Y E E Y E E E E E E Y Y E Y Y E Y E Y Y E E Y E E E Y E E E Y Y Y E Y E E Y E Y Y Y Y Y E Y Y E E Y E E Y E Y E E Y E E Y E Y Y Y Y E E Y Y Y Y Y Y E E Y Y E E E E E Y E Y E E Y Y Y E Y Y E Y E E Y Y Y Y Y Y Y Y Y Y E Y E Y Y Y Y Y Y E Y Y Y E Y E Y Y Y E E E Y Y E Y Y E Y E E E Y Y Y Y Y E E Y E Y Y E E E E E E Y Y E Y E Y E Y Y E E E E Y E E E Y Y Y E Y Y Y E E E Y E E Y Y E Y E Y E E Y Y E E E E Y E Y Y Y Y E E E Y Y Y Y Y Y Y Y E E Y Y E E Y Y E E Y E Y E Y Y E Y Y Y Y E E E Y E E E E Y Y E E Y Y Y E E E E Y E Y Y E Y Y E E E Y E Y E Y Y E Y Y E E E E E Y Y E E E E Y E Y E E Y E E Y Y E Y Y Y Y Y Y E Y Y E E E E Y E Y E Y E Y E Y E Y Y Y E Y Y E E E Y Y Y Y Y Y E E E Y Y E Y E E E E E E Y Y Y E E E Y Y E Y E E E Y Y Y Y Y Y Y E Y E E Y Y E E E Y Y Y E Y E Y Y E Y Y Y Y Y Y E E Y E E Y E Y E E Y Y E Y Y Y E Y Y Y E E E Y E Y Y E Y E E E E E Y E E Y Y E Y Y E Y E Y Y E Y Y E Y E E E E Y Y E E E E E E Y Y E E Y Y Y Y Y E Y E Y Y E E E Y E E Y E Y Y E E E E E E E E E E Y E Y E E E E E E Y E E E Y E Y E E E Y Y Y E E Y E E Y E Y Y Y E E E E E Y Y E Y E E Y Y Y Y Y Y E E Y E Y E Y E E Y Y Y Y E Y Y Y E E E Y E E E Y Y Y E Y Y E E Y E Y E Y Y E E Y Y Y Y E Y E E E E Y Y Y E E E E E E E E Y Y E E Y Y E E Y Y E Y E Y E E Y E E E E Y Y Y E Y Y Y Y E E Y Y E E E Y Y Y Y E Y E E Y E E Y Y Y E Y E Y E E Y E E Y Y Y Y Y E E Y Y Y Y E Y E Y Y E Y Y E E Y E E E E E E Y E E Y Y Y Y E Y E Y E Y E Y E Y E E E Y E E Y Y Y E E E E E E Y Y Y E E Y E Y Y Y Y Y Y E E E Y Y Y E E Y E Y Y Y E E E E E E E Y E Y Y E E Y Y Y E E E Y E Y E E Y E E E E E E Y Y E Y Y E Y E Y Y E E Y E E E Y E E E Y Y Y E Y E E Y E Y Y Y Y Y E Y Y E E Y E E Y E Y E E Y E E Y E Y Y Y Y E E Y Y Y Y Y Y E E Y Y E E E E E Y E Y E E Y Y Y E Y Y E Y E E Y Y Y Y Y Y Y Y Y Y E Y E Y Y Y Y Y Y E Y Y Y E Y E Y Y Y E E E Y Y E Y Y E Y E E E Y Y Y Y Y E E Y E Y Y E E E E E E Y Y E Y E Y E Y Y E E E E Y E E E Y Y Y E Y Y Y E E E Y E E Y Y E Y E Y E E Y Y E E E E Y E Y Y Y Y E E E Y Y Y Y Y Y Y Y E E Y Y E E Y Y E E Y E Y E Y Y E Y Y Y Y E E E Y E E E E Y Y E E Y Y Y E E E E Y E Y Y E Y Y E E E Y E Y E Y Y E Y Y E E E E E Y Y E E E E Y E Y E E Y E E Y Y E Y Y Y Y Y Y E Y Y E E E E Y E Y E Y E Y E Y E Y Y Y E Y Y E E E Y Y Y Y Y Y E E E Y Y E Y E E E E E E Y Y Y E E E Y Y E Y E E E Y Y Y Y Y Y Y E Y E E Y Y E E E Y Y Y E Y E Y Y E Y Y Y Y Y Y E E Y E E Y E Y E E Y Y E Y Y Y E Y Y Y E E E Y E Y Y E Y E E E E E Y E E Y Y E Y Y E Y E Y Y E Y Y E Y E E E E Y Y E E E E E E Y Y E E Y Y Y Y Y E Y E Y Y E E E Y E E Y E Y Y E E E E E E E E E E Y E Y E E E E E E Y E E E Y E Y E E E Y Y Y E E Y E E Y E Y Y Y E E E E E Y Y E Y E E Y Y Y Y Y Y E E Y E Y E Y E E Y Y Y Y E Y Y Y E E E Y E E E Y Y Y E Y Y E E Y E Y E Y Y E E Y Y Y Y E Y E E E E Y Y Y E E E E E E E E Y Y E E Y Y E E Y Y E Y E Y E E Y E E E E Y Y Y E Y Y Y Y E E Y Y E E E Y Y Y Y E Y E E Y E E Y Y Y E Y E Y E E Y E E Y Y Y Y Y E E Y Y Y Y E Y E Y Y E Y Y E E Y E E E E E E Y E E Y Y Y Y E Y E Y E Y E Y E Y E E E Y E E Y Y Y E E E E E E Y Y Y E E Y E Y Y Y Y Y Y E E E Y Y Y E E Y E Y Y Y E E E E E E E Y E Y Y E E Y Y Y E E E Y E Y E E Y E E E E E E Y Y E Y Y E Y E Y Y E E Y E E E Y E E E Y Y Y E Y E E Y E Y Y Y Y Y E Y Y E E Y E E Y E Y E E Y E E Y E Y Y Y Y E E Y Y Y Y Y Y E E Y Y E E E E E Y E Y E E Y Y Y E Y Y E Y E E Y Y Y Y Y Y Y Y Y Y E Y E Y Y Y Y Y Y E Y Y Y E Y E Y Y Y E E E Y Y E Y Y E Y E E E Y Y Y Y Y E E Y E Y Y E E E E E E Y Y E Y E Y E Y Y E E E E Y E E E Y Y Y E Y Y Y E E E Y E E Y Y E Y E Y E E Y Y E E E E Y E Y Y Y Y E E E Y Y Y Y Y Y Y Y E E Y Y E E Y Y E E Y E Y E Y Y E Y Y Y Y E E E Y E E E E Y Y E E Y Y Y E E E E Y E Y Y E Y Y E E E Y E Y E Y Y E Y Y E E E E E Y Y E E E E Y E Y E E Y E E Y Y E Y Y Y Y Y Y E Y Y E E E E Y E Y E Y E Y E Y E Y Y Y E Y Y E E E Y Y Y Y Y Y E E E Y Y E Y E E E E E E Y Y Y E E E Y Y E Y E E E Y Y Y Y Y Y Y E Y E E Y Y E E E Y Y Y E Y E Y Y E Y Y Y Y Y Y E E Y E E Y E Y E E Y Y E Y Y Y E Y Y Y E E E Y E Y Y E Y E E E E E Y E E Y Y E Y Y E Y E Y Y E Y Y E Y E E E E Y Y E E E E E E Y Y E E Y Y Y Y Y E Y E Y Y E E E Y E E Y E Y Y E E E E E E E E E E Y E Y E E E E E E Y E E E Y E Y E E E Y Y Y E E Y E E Y E Y Y Y E E E E E Y Y E Y E E Y Y Y Y Y Y E E Y E Y E Y E E Y Y Y Y E Y Y Y E E E Y E E E Y Y Y E Y Y E E Y E Y E Y Y E E Y Y Y Y E Y E E E E Y Y Y E E E E E E E E Y Y E E Y Y E E Y Y E Y E Y E E Y E E E E Y Y Y E Y Y Y Y E E Y Y E E E Y Y Y Y E Y E E Y E E Y Y Y E Y E Y E E Y E E Y Y Y Y Y E E Y Y Y Y E Y E Y Y E Y Y E E Y E E E E E E Y E E Y Y Y Y E Y E Y E Y E Y E Y E E E Y E E Y Y Y E E E E E E Y Y Y E E Y E Y Y Y Y Y Y E E E Y Y Y E E Y E Y Y Y E E E E E E E Y E Y Y E E Y Y Y E E E Y E Y E E Y E E E E E E Y Y E Y Y E Y E Y Y E E Y E E E Y E E E Y Y Y E Y E E Y E Y Y Y Y Y E Y Y E E Y E E Y E Y E E Y E E Y E Y Y Y Y E E Y Y Y Y Y Y E E Y Y E E E E E Y E Y E E Y Y Y E Y Y E Y E E Y Y Y Y Y Y Y Y Y Y E Y E Y Y Y Y Y Y E Y Y Y E Y E Y Y Y E E E Y Y E Y Y E Y E E E Y Y Y Y Y E E Y E Y Y E E E E E E Y Y E Y E Y E Y Y E E E E Y E E E Y Y Y E Y Y Y E E E Y E E Y Y E Y E Y E E Y Y E E E E Y E Y Y Y Y E E E Y Y Y Y Y Y Y Y E E Y Y E E Y Y E E Y E Y E Y Y E Y Y Y Y E E E Y E E E E Y Y E E Y Y Y E E E E Y E Y Y E Y Y E E E Y E Y E Y Y E Y Y E E E E E Y Y E E E E Y E Y E E Y E E Y Y E Y Y Y Y Y Y E Y Y E E E E Y E Y E Y E Y E Y E Y Y Y E Y Y E E E Y Y Y Y Y Y E E E Y Y E Y E E E E E E Y Y Y E E E Y Y E Y E E E Y Y Y Y Y Y Y E Y E E Y Y E E E Y Y Y E Y E Y Y E Y Y Y Y Y Y E E Y E E Y E Y E E Y Y E Y Y Y E Y Y Y E E E Y E Y Y E Y E E E E E Y E E Y Y E Y Y E Y E Y Y E Y Y E Y E E E E Y Y E E E E E E Y Y E E Y Y Y Y Y E Y E Y Y E E E Y E E Y E Y Y E E E E E E E E E E Y E Y E E E E E E Y E E E Y E Y E E E Y Y Y E E Y E E Y E Y Y Y E E E E E Y Y E Y E E Y Y Y Y Y Y E E Y E Y E Y E E Y Y Y Y E Y Y Y E E E Y E E E Y Y Y E Y Y E E Y E Y E Y Y E E Y Y Y Y E Y E E E E Y Y Y E E E E E E E E Y Y E E Y Y E E Y Y E Y E Y E E Y E E E E Y Y Y E Y Y Y Y E E Y Y E E E Y Y Y Y E Y E E Y E E Y Y Y E Y E Y E E Y E E Y Y Y Y Y E E Y Y Y Y E Y E Y Y E Y Y E E Y E E E E E E Y E E Y Y Y Y E Y E Y E Y E Y E Y E E E Y E E Y Y Y E E E E E E Y Y Y E E Y E Y Y Y Y Y Y E E E Y Y Y E E Y E Y Y Y E E E E E E E Y E Y Y E E Y Y Y E E E Y E Y E E Y E E E E E E Y Y E Y Y E Y E Y Y E E Y E E E Y E E E Y Y Y E Y E E Y E Y Y Y Y Y E Y Y E E Y E E Y E Y E E Y E E Y E Y Y Y Y E E Y Y Y Y Y Y E E Y Y E E E E E Y E Y E E Y Y Y E Y Y E Y E E Y Y Y Y Y Y Y Y Y Y E Y E Y Y Y Y Y Y E Y Y Y E Y E Y Y Y E E E Y Y E Y Y E Y E E E Y Y Y Y Y E E Y E Y Y E E E E E E Y Y E Y E Y E Y Y E E E E Y E E E Y Y Y E Y Y Y E E E Y E E Y Y E Y E Y E E Y Y E E E E Y E Y Y Y Y E E E Y Y Y Y Y Y Y Y E E Y Y E E Y Y E E Y E Y E Y Y E Y Y Y Y E E E Y E E E E Y Y E E Y Y Y E E E E Y E Y Y E Y Y E E E Y E Y E Y Y E Y Y E E E E E Y Y E E E E Y E Y E E Y E E Y Y E Y Y Y Y Y Y E Y Y E E E E Y E Y E Y E Y E Y E Y Y Y E Y Y E E E Y Y Y Y Y Y E E E Y Y E Y E E E E E E Y Y Y E E E Y Y E Y E E E Y Y Y Y Y Y Y E Y E E Y Y E E E Y Y Y E Y E Y Y E Y Y Y Y Y Y E E Y E E Y E Y E E Y Y E Y Y Y E Y Y Y E E E Y E Y Y E Y E E E E E Y E E Y Y E Y Y E Y E Y Y E Y Y E Y E E E E Y Y E E E E E E Y Y E E Y Y Y Y Y E Y E Y Y E E E Y E E Y E Y Y E E E E E E E E E E Y E Y E E E E E E Y E E E Y E Y E E E Y Y Y E E Y E E Y E Y Y Y E E E E E Y Y E Y E E Y Y Y Y Y Y E E Y E Y E Y E E Y Y Y Y E Y Y Y E E E Y E E E Y Y Y E Y Y E E Y E Y E Y Y E E Y Y Y Y E Y E E E E Y Y Y E E E E E E E E Y Y E E Y Y E E Y Y E Y E Y E E Y E E E E Y Y Y E Y Y Y Y E E Y Y E E E Y Y Y Y E Y E E Y E E Y Y Y E Y E Y E E Y E E Y Y Y Y Y E E Y Y Y Y E Y E Y Y E Y Y E E Y E E E E E E Y E E Y Y Y Y E Y E Y E Y E Y E Y E E E Y E E Y Y Y E E E E E E Y Y Y E E Y E Y Y Y Y Y Y E E E Y Y Y E E Y E Y Y Y E E E E E E E Y E Y Y E E Y Y Y E E E Y E Y E E Y E E E E E E Y Y E Y Y E Y E Y Y E E Y E E E Y E E E Y Y Y E Y E E Y E Y Y Y Y Y E Y Y E E Y E E Y E Y E E Y E E Y E Y Y Y Y E E Y Y Y Y Y Y E E Y Y E E E E E Y E Y E E Y Y Y E Y Y E Y E E Y Y Y Y Y Y Y Y Y Y E Y E Y Y Y Y Y Y E Y Y Y E Y E Y Y Y E E E Y Y E Y Y E Y E E E Y Y Y Y Y E E Y E Y Y E E E E E E Y Y E Y E Y E Y Y E E E E Y E E E Y Y Y E Y Y Y E E E Y E E Y Y E Y E Y E E Y Y E E E E Y E Y Y Y Y E E E Y Y Y Y Y Y Y Y E E Y Y E E Y Y E E Y E Y E Y Y E Y Y Y Y E E E Y E E E E Y Y E E Y Y Y E E E E Y E Y Y E Y Y E E E Y E Y E Y Y E Y Y E E E E E Y Y E E E E Y E Y E E Y E E Y Y E Y Y Y Y Y Y E Y Y E E E E Y E Y E Y E Y E Y E Y Y Y E Y Y E E E Y Y Y Y Y Y E E E Y Y E Y E E E E E E Y Y Y E E E Y Y E Y E E E Y Y Y Y Y Y Y E Y E E Y Y E E E Y Y Y E Y E Y Y E Y Y Y Y Y Y E E Y E E Y E Y E E Y Y E Y Y Y E Y Y Y E E E Y E Y Y E Y E E E E E Y E E Y Y E Y Y E Y E Y Y E Y Y E Y E E E E Y Y E E E E E E Y Y E E Y Y Y Y Y E Y E Y Y E E E Y E E Y E Y Y E E E E E E E E E E Y E Y E E E E E E Y E E E Y E Y E E E Y Y Y E E Y E E Y E Y Y Y E E E E E Y Y E Y E E Y Y Y Y Y Y E E Y E Y E Y E E Y Y Y Y E Y Y Y E E E Y E E E Y Y Y E Y Y E E Y E Y E Y Y E E Y Y Y Y E Y E E E E Y Y Y E E E E E E E E Y Y E E Y Y E E Y Y E Y E Y E E Y E E E E Y Y Y E Y Y Y Y E E Y Y E E E Y Y Y Y E Y E E Y E E Y Y Y E Y E Y E E Y E E Y Y Y Y Y E E Y Y Y Y E Y E Y Y E Y Y E E Y E E E E E E Y E E Y Y Y Y E Y E Y E Y E Y E Y E E E Y E E Y Y Y E E E E E E Y Y Y E E Y E Y Y Y Y Y Y E E E Y Y Y E E Y E Y Y Y E E E E E E E Y E Y Y E E Y Y Y E E E Y E Y E E Y E E E E E E Y Y E Y Y E Y E Y Y E E Y E E E Y E E E Y Y Y E Y E E Y E Y Y Y Y Y E Y Y E E Y E E Y E Y E E Y E E Y E Y Y Y Y E E Y Y Y Y Y Y E E Y Y E E E E E Y E Y E E Y Y Y E Y Y E Y E E Y Y Y Y Y Y Y Y Y Y E Y E Y Y Y Y Y Y E Y Y Y E Y E Y Y Y E E E Y Y E Y Y E Y E E E Y Y Y Y Y E E Y E Y Y E E E E E E Y Y E Y E Y E Y Y E E E E Y E E E Y Y Y E Y Y Y E E E Y E E Y Y E Y E Y E E Y Y E E E E Y E Y Y Y Y E E E Y Y Y Y Y Y Y Y E E Y Y E E Y Y E E Y E Y E Y Y E Y Y Y Y E E E Y E E E E Y Y E E Y Y Y E E E E Y E Y Y E Y Y E E E Y E Y E Y Y E Y Y E E E E E Y Y E E E E Y E Y E E Y E E Y Y E Y Y Y Y Y Y E Y Y E E E E Y E Y E Y E Y E Y E Y Y Y E Y Y E E E Y Y Y Y Y Y E E E Y Y E Y E E E E E E Y Y Y E E E Y Y E Y E E E Y Y Y Y Y Y Y E Y E E Y Y E E E Y Y Y E Y E Y Y E Y Y Y Y Y Y E E Y E E Y E Y E E Y Y E Y Y Y E Y Y Y E E E Y E Y Y E Y E E E E E Y E E Y Y E Y Y E Y E Y Y E Y Y E Y E E E E Y Y E E E E E E Y Y E E Y Y Y Y Y E Y E Y Y E E E Y E E Y E Y Y E E E E E E E E E E Y E Y E E E E E E Y E E E Y E Y E E E Y Y Y E E Y E E Y E Y Y Y E E E E E Y Y E Y E E Y Y Y Y Y Y E E Y E Y E Y E E Y Y Y Y E Y Y Y E E E Y E E E Y Y Y E Y Y E E Y E Y E Y Y E E Y Y Y Y E Y E E E E Y Y Y E E E E E E E E Y Y E E Y Y E E Y Y E Y E Y E E Y E E E E Y Y Y E Y Y Y Y E E Y Y E E E Y Y Y Y E Y E E Y E E Y Y Y E Y E Y E E Y E E Y Y Y Y Y E E Y Y Y Y E Y E Y Y E Y Y E E Y E E E E E E Y E E Y Y Y Y E Y E Y E Y E Y E Y E E E Y E E Y Y Y E E E E E E Y Y Y E E Y E Y Y Y Y Y Y E E E Y Y Y E E Y E Y Y Y E E E E E E E Y E Y Y E E Y Y Y E E E Y E Y E E Y E E E E E E Y Y E Y Y E Y E Y Y E E Y E E E Y E E E Y Y Y E Y E E Y E Y Y Y Y Y E Y Y E E Y E E Y E Y E E Y E E Y E Y Y Y Y E E Y Y Y Y Y Y E E Y Y E E E E E Y E Y E E Y Y Y E Y Y E Y E E Y Y Y Y Y Y Y Y Y Y E Y E Y Y Y Y Y Y E Y Y Y E Y E Y Y Y E E E Y Y E Y Y E Y E E E Y Y Y Y Y E E Y E Y Y E E E E E E Y Y E Y E Y E Y Y E E E E Y E E E Y Y Y E Y Y Y E E E Y E E Y Y E Y E Y E E Y Y E E E E Y E Y Y Y Y E E E Y Y Y Y Y Y Y Y E E Y Y E E Y Y E E Y E Y E Y Y E Y Y Y Y E E E Y E E E E Y Y E E Y Y Y E E E E Y E Y Y E Y Y E E E Y E Y E Y Y E Y Y E E E E E Y Y E E E E Y E Y E E Y E E Y Y E Y Y Y Y Y Y E Y Y E E E E Y E Y E Y E Y E Y E Y Y Y E Y Y E E E Y Y Y Y Y Y E E E Y Y E Y E E E E E E Y Y Y E E E Y Y E Y E E E Y Y Y Y Y Y Y E Y E E Y Y E E E Y Y Y E Y E Y Y E Y Y Y Y Y Y E E Y E E Y E Y E E Y Y E Y Y Y E Y Y Y E E E Y E Y Y E Y E E E E E Y E E Y Y E Y Y E Y E Y Y E Y Y E Y E E E E Y Y E E E E E E Y Y E E Y Y Y Y Y E Y E Y Y E E E Y E E Y E Y Y E E E E E E E E E E Y E Y E E E E E E Y E E E Y E Y E E E Y Y Y E E Y E E Y E Y Y Y E E E E E Y Y E Y E E Y Y Y Y Y Y E E Y E Y E Y E E Y Y Y Y E Y Y Y E E E Y E E E Y Y Y E Y Y E E Y E Y E Y Y E E Y Y Y Y E Y E E E E Y Y Y E E E E E E E E Y Y E E Y Y E E Y Y E Y E Y E E Y E E E E Y Y Y E Y Y Y Y E E Y Y E E E Y Y Y Y E Y E E Y E E Y Y Y E Y E Y E E Y E E Y Y Y Y Y E E Y Y Y Y E Y E Y Y E Y Y E E Y E E E E E E Y E E Y Y Y Y E Y E Y E Y E Y E Y E E E Y E E Y Y Y E E E E E E Y Y Y E E Y E Y Y Y Y Y Y E E E Y Y Y E E Y E Y Y Y E E E E E E E Y E Y Y E E Y Y Y E E E Y E Y E E Y E E E E E E Y Y E Y Y E Y E Y Y E E Y E E E Y E E E Y Y Y E Y E E Y E Y Y Y Y Y E Y Y E E Y E E Y E Y E E Y E E Y E Y Y Y Y E E Y Y Y Y Y Y E E Y Y E E E E E Y E Y E E Y Y Y E Y Y E Y E E Y Y Y Y Y Y Y Y Y Y E Y E Y Y Y Y Y Y E Y Y Y E Y E Y Y Y E E E Y Y E Y Y E Y E E E Y Y Y Y Y E E Y E Y Y E E E E E E Y Y E Y E Y E Y Y E E E E Y E E E Y Y Y E Y Y Y E E E Y E E Y Y E Y E Y E E Y Y E E E E Y E Y Y Y Y E E E Y Y Y Y Y Y Y Y E E Y Y E E Y Y E E Y E Y E Y Y E Y Y Y Y E E E Y E E E E Y Y E E Y Y Y E E E E Y E Y Y E Y Y E E E Y E Y E Y Y E Y Y E E E E E Y Y E E E E Y E Y E E Y E E Y Y E Y Y Y Y Y Y E Y Y E E E E Y E Y E Y E Y E Y E Y Y Y E Y Y E E E Y Y Y Y Y Y E E E Y Y E Y E E E E E E Y Y Y E E E Y Y E Y E E E Y Y Y Y Y Y Y E Y E E Y Y E E E Y Y Y E Y E Y Y E Y Y Y Y Y Y E E Y E E Y E Y E E Y Y E Y Y Y E Y Y Y E E E Y E Y Y E Y E E E E E Y E E Y Y E Y Y E Y E Y Y E Y Y E Y E E E E Y Y E E E E E E Y Y E E Y Y Y Y Y E Y E Y Y E E E Y E E Y E Y Y E E E E E E E E E E Y E Y E E E E E E Y E E E Y E Y E E E Y Y Y E E Y E E Y E Y Y Y E E E E E Y Y E Y E E Y Y Y Y Y Y E E Y E Y E Y E E Y Y Y Y E Y Y Y E E E Y E E E Y Y Y E Y Y E E Y E Y E Y Y E E Y Y Y Y E Y E E E E Y Y Y E E E E E E E E Y Y E E Y Y E E Y Y E Y E Y E E Y E E E E Y Y Y E Y Y Y Y E E Y Y E E E Y Y Y Y E Y E E Y E E Y Y Y E Y E Y E E Y E E Y Y Y Y Y E E Y Y Y Y E Y E Y Y E Y Y E E Y E E E E E E Y E E Y Y Y Y E Y E Y E Y E Y E Y E E E Y E E Y Y Y E E E E E E Y Y Y E E Y E Y Y Y Y Y Y E E E Y Y Y E E Y E Y Y Y E E E E E E E Y E Y Y E E Y Y Y E E E Y E Y E E Y E E E E E E Y Y E Y Y E Y E Y Y E E Y E E E Y E E E Y Y Y E Y E E Y E Y Y Y Y Y E Y Y E E Y E E Y E Y E E Y E E Y E Y Y Y Y E E Y Y Y Y Y Y E E Y Y E E E E E Y E Y E E Y Y Y E Y Y E Y E E Y Y Y Y Y Y Y Y Y Y E Y E Y Y Y Y Y Y E Y Y Y E Y E Y Y Y E E E Y Y E Y Y E Y E E E Y Y Y Y Y E E Y E Y Y E E E E E E Y Y E Y E Y E Y Y E E E E Y E E E Y Y Y E Y Y Y E E E Y E E Y Y E Y E Y E E Y Y E E E E Y E Y Y Y Y E E E Y Y Y Y Y Y Y Y E E Y Y E E Y Y E E Y E Y E Y Y E Y Y Y Y E E E Y E E E E Y Y E E Y Y Y E E E E Y E Y Y E Y Y E E E Y E Y E Y Y E Y Y E E E E E Y Y E E E E Y E Y E E Y E E Y Y E Y Y Y Y Y Y E Y Y E E E E Y E Y E Y E Y E Y E Y Y Y E Y Y E E E Y Y Y Y Y Y E E E Y Y E Y E E E E E E Y Y Y E E E Y Y E Y E E E Y Y Y Y Y Y Y E Y E E Y Y E E E Y Y Y E Y E Y Y E Y Y Y Y Y Y E E Y E E Y E Y E E Y Y E Y Y Y E Y Y Y E E E Y E Y Y E Y E E E E E Y E E Y Y E Y Y E Y E Y Y E Y Y E Y E E E E Y Y E E E E E E Y Y E E Y Y Y Y Y E Y E Y Y E E E Y E E Y E Y Y E E E E E E E E E E Y E Y E E E E E E Y E E E Y E Y E E E Y Y Y E E Y E E Y E Y Y Y E E E E E Y Y E Y E E Y Y Y Y Y Y E E Y E Y E Y E E Y Y Y Y E Y Y Y E E E Y E E E Y Y Y E Y Y E E Y E Y E Y Y E E Y Y Y Y E Y E E E E Y Y Y E G M Q M G E E Y Y E E Y Y E E Y Y E Y E Y E E Y E E E E Y Z ^ M ^ Z Y Y E E Y Y E E E Y Y Y Y E Y E E Y E E Y Y Y E Y E Y E E Y G K a _ [ Y Y E E Y Y Y Y E Y E Y Y E Y Y E E Y E E E E E E Y E E Y Y Y Y E Y E Y E Y E Y E Y E E E Y E E Y Y Y E E E E E E Y Y Y E E Y E Y Y Y Y Y Y E E E Y Y Y E E Y E Y Y Y E E E E E E E Y E Y Y E E Y Y Y E E E Y E Y E E Y E E E E E E Y Y E Y Y E Y E ^ ~ ~! !  l J E Y E E E Y Y Y E Y E E Y E Y Y Y Y Y E Y Y H _ ~ ~ ~ s H Y E E Y E E Y E Y Y Y Y E E Y Y Y Y Y Y E E Y Y E E E E I v ~!  ~ b ] Y Y E Y Y E Y E E Y Y Y Y Y Y Y Y Y Y E Y E Y Y Y Y Y Y E Y Y Y E Y E Y Y Y E E E Y Y E Y Y E Y E E E Y Y Y Y Y E E Y E Y Y H O T O H E Y Y E Y E Y E Y Y E E E E Y E E E Y Y Y E Y Y Y E E E Y E E Y Y E Y E Y E E Y Y E E E E Y E Y Y Y Y E E G ~!~$q&~$q!~ ~ [ E E Y Y E E Y Y E E Y E Y E Y Y E Y Y Y Z _! # $f# !  _ F Y Y E E Y Y Y E E E E Y E Y Y E Y Y E E E Y E Y E Y [ b!8#U$~#A!$ b G Y Y E E E E Y E Y E E Y E E Y Y E Y Y Y Y Y Y E Y Y E E E E Y E Y E Y E Y E Y E Y Y Y E Y Y E E E Y Y Y Y Y Y E E E Y Y K ~! !I!  w K E Y Y Y E E E Y Y E Y E E E Y Y Y Y Y Y Y E Y E E Y Y E E E Y Y Y E Y E Y Y E Y Y Y Y Y Y E E Y E E Y E a ~$].]5x.I$q!  a E Y Y Y E E E Y E Y Y E Y E E E E E Y E J ~# )w.5)~#  ~ J Y Y E Y Y E Y E E E E Y Y E E E E E E Y Y E E Y Y Y _ ~#A*~/~*~#U ~ K E Y E E Y E Y Y E E E E E E E E E E Y E Y E E E E E E Y E E E Y E Y E E E Y Y Y E E Y E E Y E Y Y Y E E E E E Y Y E Y H w" %~(@%~"  ~ H E Y E Y E Y E E Y Y Y Y E Y Y Y E E E Y E E E Y Y Y E Y Y E E Y E Y E Y Y E E Y Y Y Y E Y E E E E Y Y e! &q5d@ 5d&q!  Q Y Y E E Y Y E E Y Y E Y E Y E E Y E E E M! $f.55(.5$f!  a E E Y Y E E E Y Y Y Y E Y E E Y E E Y Y Y E Y E Y E M! $~/~7~/~% !  a E E Y Y Y Y E Y E Y Y E Y Y E E Y E E E E E E Y E E Y Y Y Y E Y E Y E Y E Y E Y E E E Y E E Y Y Y E E E E E E Y Y Y E O! %~2M;g2M%~!  c E E E Y Y Y E E Y E Y Y Y E E E E E E E Y E Y Y E E Y Y Y E E E Y E Y E E Y E E E E E E Y Y E Y Y E Y M! $q.I5d.]$] ~ M Y E E E Y Y Y E Y E E Y E Y Y Y Y Y E Y ^ ~# )~.!)w#  ~ ^ E E Y E E Y E Y Y Y Y E E Y Y Y Y Y Y E E Y Y E E E K ~#U*{/~*{#A ~ _ Y E Y Y E Y E E Y Y Y Y Y Y Y Y Y Y E Y E Y Y Y Y Y Y E Y Y Y E Y E Y Y Y E E E Y Y E Y Y E Y E E E Y Y Y Y Y E E Y E h!](,;SI ;S(,!I h Y E Y E Y E Y Y E E E E Y E E E Y Y Y E Y Y Y E E E Y E E Y Y E Y E Y E E Y Y E E E E Y E Y Y Y Y E E G ~!~$q&~$q!~ ~ [ E E Y Y E E Y Y E E Y E Y E Y Y E Y Y Y Z _! # $f# !  _ F Y Y E E Y Y Y E E E E Y E Y Y E Y Y E E E Y E Y E Y [ b!8#U$~#A!$ b G Y Y E E E E Y E Y E E Y E E Y Y E Y Y Y Y Y Y E Y Y E E E E Y E Y E Y E Y E Y E Y Y Y E Y Y E E E Y Y Y Y Y Y E E E Y c! %~29;S29%~!  O Y Y Y E E E Y Y E Y E E E Y Y Y Y Y Y Y E Y E E Y Y E E E Y Y Y E Y E Y Y E Y Y Y Y Y Y E E Y E E Y E Y J l! !$ ~ ~ ^ Y E Y Y Y E E E Y E Y Y E Y E E E E E Y E E \ s ~!  ~ _ \ E Y Y E Y Y E Y E E E E Y Y E E E E E E Y Y E E Y Y Y Y ] b ~!  ~ v I E E Y E E Y E Y Y E E E E E E E E E E Y E Y E E E E E E Y E E E Y E Y E E E Y Y Y E E Y E E Y E Y Y Y E E E E E Y Y E Y H w" %~(@%~"  ~ H E Y E Y E Y E E Y Y Y Y E Y Y Y E E E Y E E E Y Y Y E Y Y E E Y E Y E Y Y E E Y Y Y Y E Y E E E E Y Y Y E G M Q M G E E Y Y E E Y Y E E Y Y E Y E Y E E Y E E E E Y Z ^ M ^ Z Y Y E E Y Y E E E Y Y Y Y E Y E E Y E E Y Y Y E Y E Y E E Y G K a _ [ Y Y E E Y Y Y Y E Y E Y Y E Y Y E E Y E E E E E E Y E E Y Y Y Y E Y E Y E Y E Y E Y E E E Y E E Y Y Y E E E E E E Y Y Y E E _ w! !]!  ~ _ Y E E E Y Y Y E E Y E Y Y Y E E E E E E E Y E Y Y E E Y Y Y E E E Y E Y E E Y E E E E E E Y Y E Y Y E Y E Y Y E E Y E E E Y E E E Y Y Y E Y E E Y E Y Y Y Y Y E Y Y E E Y E E Y E Y E E Y E E Y E Y Y Y Y E E Y Y Y Y Y Y E E Y Y E E E E E Y E Y E E Y Y Y E Y Y E Y E E Y Y Y Y Y Y Y Y Y Y E Y E Y Y Y Y Y Y E Y Y Y E Y E Y Y Y E E E Y Y E Y Y E Y E E E Y Y Y Y Y E E Y E Y Y H O T O H E Y Y E Y E Y E Y Y E E E E Y E E E Y Y Y E Y Y Y E E E Y E E Y Y E Y E Y E E Y Y E E E E Y E Y Y Y Y E E E Y Y Y Y Y Y Y Y E E Y Y E E Y Y E E Y E Y E Y Y E Y Y Y Y E E E Y E E E E Y Y E E Y Y Y E E E E Y E Y Y E Y Y E E E Y E Y E Y Y E Y Y E E E E E Y Y E E E E Y E Y E E Y E E Y Y E Y Y Y Y Y Y E Y Y E E E E Y E Y E Y E Y E Y E Y Y Y E Y Y E E E Y Y Y Y Y Y E E E Y Y E Y E E E E E E Y Y Y E E E Y Y E Y E E E Y Y Y Y Y Y Y E Y E E Y Y E E E Y Y Y E Y E Y Y E Y Y Y Y Y Y E E Y E E Y E Y E E Y Y E Y Y Y E Y Y Y E E E Y E Y Y E Y E E E E E Y E E Y Y E Y Y E Y E Y Y E Y Y E Y E E E E Y Y E E E E E E Y Y E E Y Y Y Y Y E Y E Y Y E E E Y E E Y E Y Y E E E E E E E E E E Y E Y E E E E E E Y E E E Y E Y E E E Y Y Y E E Y E E Y E Y Y Y E E E E E Y Y E Y E E Y Y Y Y Y Y E E Y E Y E Y E E Y Y Y Y E Y Y Y E E E Y E E E Y Y Y E Y Y E E Y E Y E Y Y E E Y Y Y Y E Y E E E E Y Y Y E E E E E E E E Y Y E E Y Y E E Y Y E Y E Y E E Y E E E E Y Y Y E Y Y Y Y E E Y Y E E E Y Y Y Y E Y E E Y E E Y Y Y E Y E Y E E Y E E Y Y Y Y Y E E Y Y Y Y E Y E Y Y E Y Y E E Y E E E E E E Y E E Y Y Y Y E Y E Y E Y E Y E Y E E E Y E E Y Y Y E E E E E E Y Y Y E E Y E Y Y Y Y Y Y E E E Y Y Y E E Y E Y Y Y E E E E E E E Y E Y Y E E Y Y Y E E E Y E Y E E Y E E E E E E Y Y E Y Y E Y E Y Y E E Y E E E Y E E E Y Y Y E Y E E Y E Y Y Y Y Y E Y Y E E Y E E Y E Y E E Y E E Y E Y Y Y Y E E Y Y Y Y Y Y E E Y Y E E E E E Y E Y E E Y Y Y E Y Y E Y E E Y Y Y Y Y Y Y Y Y Y E Y E Y Y Y Y Y Y E Y Y Y E Y E Y Y Y E E E Y Y E Y Y E Y E E E Y Y Y Y Y E E Y E Y Y E E E E E E Y Y E Y E Y E Y Y E E E E Y E E E Y Y Y E Y Y Y E E E Y E E Y Y E Y E Y E E Y Y E E E E Y E Y Y Y Y E E E Y Y Y Y Y Y Y Y E E Y Y E E Y Y E E Y E Y E Y Y E Y Y Y Y E E E Y E E E E Y Y E E Y Y Y E E E E Y E Y Y E Y Y E E E Y E Y E Y Y E Y Y E E E E E Y Y E E E E Y E Y E E Y E E Y Y E Y Y Y Y Y Y E Y Y E E E E Y E Y E Y E Y E Y E Y Y Y E Y Y E E E Y Y Y Y Y Y E E E Y Y E Y E E E E E E Y Y Y E E E Y Y E Y E E E Y Y Y Y Y Y Y E Y E E Y Y E E E Y Y Y E Y E Y Y E Y Y Y Y Y Y E E Y E E Y E Y E E Y Y E Y Y Y E Y Y Y E E E Y E Y Y E Y E E E E E Y E E Y Y E Y Y E Y E Y Y E Y Y E Y E E E E Y Y E E E E E E Y Y E E Y Y Y Y Y E Y E Y Y E E E Y E E Y E Y Y E E E E E E E E E E Y E Y E E E E E E Y E E E Y E Y E E E Y Y Y E E Y E E Y E Y Y Y E E E E E Y Y E Y E E Y Y Y Y Y Y E E Y E Y E Y E E Y Y Y Y E Y Y Y E E E Y E E E Y Y Y E Y Y E E Y E Y E Y Y E E Y Y Y Y E Y E E E E Y Y Y E E E E E E E E Y Y E E Y Y E E Y Y E Y E Y E E Y E E E E Y Y Y E Y Y Y Y E E Y Y E E E Y Y Y Y E Y E E Y E E Y Y Y E Y E Y E E Y E E Y Y Y Y Y E E Y Y Y Y E Y E Y Y E Y Y E E Y E E E E E E Y E E Y Y Y Y E Y E Y E Y E Y E Y E E E Y E E Y Y Y E E E E E E Y Y Y E E Y E Y Y Y Y Y Y E E E Y Y Y E E Y E Y Y Y E E E E E E E Y E Y Y E E Y Y Y E E E Y E Y E E Y E E E E E E Y Y E Y Y E Y E Y Y E E Y E E E Y E E E Y Y Y E Y E E Y E Y Y Y Y Y E Y Y E E Y E E Y E Y E E Y E E Y E Y Y Y Y E E Y Y Y Y Y Y E E Y Y E E E E E Y E Y E E Y Y Y E Y Y E Y E E Y Y Y Y Y Y Y Y Y Y E Y E Y Y Y Y Y Y E Y Y Y E Y E Y Y Y E E E Y Y E Y Y E Y E E E Y Y Y Y Y E E Y E Y Y E E E E E E Y Y E Y E Y E Y Y E E E E Y E E E Y Y Y E Y Y Y E E E Y E E Y Y E Y E Y E E Y Y E E E E Y E Y Y Y Y E E E Y Y Y Y Y Y Y Y E E Y Y E E Y Y E E Y E Y E Y Y E Y Y Y Y E E E Y E E E E Y Y E E Y Y Y E E E E Y E Y Y E Y Y E E E Y E Y E Y Y E Y Y E E E E E Y Y E E E E Y E Y E E Y E E Y Y E Y Y Y Y Y Y E Y Y E E E E Y E Y E Y E Y E Y E Y Y Y E Y Y E E E Y Y Y Y Y Y E E E Y Y E Y E E E E E E Y Y Y E E E Y Y E Y E E E Y Y Y Y Y Y Y E Y E E Y Y E E E Y Y Y E Y E Y Y E Y Y Y Y Y Y E E Y E E Y E Y E E Y Y E Y Y Y E Y Y Y E E E Y E Y Y E Y E E E E E Y E E Y Y E Y Y E Y E Y Y E Y Y E Y E E E E Y Y E E E E E E Y Y E E Y Y Y Y Y E Y E Y Y E E E Y E E Y E Y Y E E E E E E E E E E Y E Y E E E E E E Y E E E Y E Y E E E Y Y Y E E Y E E Y E Y Y Y E E E E E Y Y E Y E E Y Y Y Y Y Y E E Y E Y E Y E E Y Y Y Y E Y Y Y E E E Y E E E Y Y Y E Y Y E E Y E Y E Y Y E E Y Y Y Y E Y E E E E Y Y Y E E E E E E E E Y Y E E Y Y E E Y Y E Y E Y E E Y E E E E Y Y Y E Y Y Y Y E E Y Y E E E Y Y Y Y E Y E E Y E E Y Y Y E Y E Y E E Y E E Y Y Y Y Y E E Y Y Y Y E Y E Y Y E Y Y E E Y E E E E E E Y E E Y Y Y Y E Y E Y E Y E Y E Y E E E Y E E Y Y Y E E E E E E Y Y Y E E Y E Y Y Y Y Y Y E E E Y Y Y E E Y E Y Y Y E E E E E E E Y E Y Y E E Y Y Y E E E Y E Y E E Y E E E E E E Y Y E Y Y E Y E Y Y E E Y E E E Y E E E Y Y Y E Y E E Y E Y Y Y Y Y E Y Y E E Y E E Y E Y E E Y E E Y E Y Y Y Y E E Y Y Y Y Y Y E E Y Y E E E E E Y E Y E E Y Y Y E Y Y E Y E E Y Y Y Y Y Y Y Y Y Y E Y E Y Y Y Y Y Y E Y Y Y E Y E Y Y Y E E E Y Y E Y Y E Y E E E Y Y Y Y Y E E Y E Y Y E E E E E E Y Y E Y E Y E Y Y E E E E Y E E E Y Y Y E Y Y Y E E E Y E E Y Y E Y E Y E E Y Y E E E E Y E Y Y Y Y E E E Y Y Y Y Y Y Y Y E E Y Y E E Y Y E E Y E Y E Y Y E Y Y Y Y E E E Y E E E E Y Y E E Y Y Y E E E E Y E Y Y E Y Y E E E Y E Y E Y Y E Y Y E E E E E Y Y E E E E Y E Y E E Y E E Y Y E Y Y Y Y Y Y E Y Y E E E E Y E Y E Y E Y E Y E Y Y Y E Y Y E E E Y Y Y Y Y Y E E E Y Y E Y E E E E E E Y Y Y E E E Y Y E Y E E E Y Y Y Y Y Y Y E Y E E Y Y E E E Y Y Y E Y E Y Y E Y Y Y Y Y Y E E Y E E Y E Y E E Y Y E Y Y Y E Y Y Y E E E Y E Y Y E Y E E E E E Y E E Y Y E Y Y E Y E Y Y E Y Y E Y E E E E Y Y E E E E E E Y Y E E Y Y Y Y Y E Y E Y Y E E E Y E E Y E Y Y E E E E E E E E E E Y E Y E E E E E E Y E E E Y E Y E E E Y Y Y E E Y E E Y E Y Y Y E E E E E Y Y E Y E E Y Y Y Y Y Y E E Y E Y E Y E E Y Y Y Y E Y Y Y E E E Y E E E Y Y Y E Y Y E E Y E Y E Y Y E E Y Y Y Y E Y E E E E Y Y Y E E E E E E E E Y Y E E Y Y E E Y Y E Y E Y E E Y E E E E Y Y Y E Y Y Y Y E E Y Y E E E Y Y Y Y E Y E E Y E E Y Y Y E Y E Y E E Y E E Y Y Y Y Y E E Y Y Y Y E Y E Y Y E Y Y E E Y E E E E E E Y E E Y Y Y Y E Y E Y E Y E Y E Y E E E Y E E Y Y Y E E E E E E Y Y Y E E Y E Y Y Y Y Y Y E E E Y Y Y E E Y E Y Y Y E E E E E E E Y E Y Y E E Y Y Y E E E Y E Y E E Y E E E E E E Y Y E Y Y E Y E Y Y E E Y E E E Y E E E Y Y Y E Y E E Y E Y Y Y Y Y E Y Y E E Y E E Y E Y E E Y E E Y E Y Y Y Y E E Y Y Y Y Y Y E E Y Y E E E E E Y E Y E E Y Y Y E Y Y E Y E E Y Y Y Y Y Y Y Y Y Y E Y E Y Y Y Y Y Y E Y Y Y E Y E Y Y Y E E E Y Y E Y Y E Y E E E Y Y Y Y Y E E Y E Y Y E E E E E E Y Y E Y E Y E Y Y E E E E Y E E E Y Y Y E Y Y Y E E E Y E E Y Y E Y E Y E E Y Y E E E E Y E Y Y Y Y E E E Y Y Y Y Y Y Y Y E E Y Y E E Y Y E E Y E Y E Y Y E Y Y Y Y E E E Y E E E E Y Y E E Y Y Y E E E E Y E Y Y E Y Y E E E Y E Y E Y Y E Y Y E E E E E Y Y E E E E Y E Y E E Y E E Y Y E Y Y Y Y Y Y E Y Y E E E E Y E Y E Y E Y E Y E Y Y Y E Y Y E E E Y Y Y Y Y Y E E E Y Y E Y E E E E E E Y Y Y E E E Y Y E Y E E E Y Y Y Y Y Y Y E Y E E Y Y E E E Y Y Y E Y E Y Y E Y Y Y Y Y Y E E Y E E Y E Y E E Y Y E Y Y Y E Y Y Y E E E Y E Y Y E Y E E E E E Y E E Y Y E Y Y E Y E Y Y E Y Y E Y E E E E Y Y E E E E E E Y Y E E Y Y Y Y Y E Y E Y Y E E E Y E E Y E Y Y E E E E E E E E E E Y E Y E E E E E E Y E E E Y E Y E E E Y Y Y E E Y E E Y E Y Y Y E E E E E Y Y E Y E E Y Y Y Y Y Y E E Y E Y E Y E E Y Y Y Y E Y Y Y E E E Y E E E Y Y Y E Y Y E E Y E Y E Y Y E E Y Y Y Y E Y E E E E Y Y Y E E E E E E E E Y Y E E Y Y E E Y Y E Y E Y E E Y E E E E Y Y Y E Y Y Y Y E E Y Y E E E Y Y Y Y E Y E E Y E E Y Y Y E Y E Y E E Y E E Y Y Y Y Y E E Y Y Y Y E Y E Y Y E Y Y E E Y E E E E E E Y E E Y Y Y Y E Y E Y E Y E Y E Y E E E Y E E Y Y Y E E E E E E Y Y Y E E Y E Y Y Y Y Y Y E E E Y Y Y E E Y E Y Y Y E E E E E E E Y E Y Y E E Y Y Y E E E Y E Y E E Y E E E E E E Y Y E Y Y E Y E Y Y E E Y E E E Y E E E Y Y Y E Y E E Y E Y Y Y Y Y E Y Y E E Y E E Y E Y E E Y E E Y E Y Y Y Y E E Y Y Y Y Y Y E E Y Y E E E E E Y E Y E E Y Y Y E Y Y E Y E E Y Y Y Y Y Y Y Y Y Y E Y E Y Y Y Y Y Y E Y Y Y E Y E Y Y Y E E E Y Y E Y Y E Y E E E Y Y Y Y Y E E Y E Y Y E E E E E E Y Y E Y E Y E Y Y E E E E Y E E E Y Y Y E Y Y Y E E E Y E E Y Y E Y E Y E E Y Y E E E E Y E Y Y Y Y E E E Y Y Y Y Y Y Y Y E E Y Y E E Y Y E E Y E Y E Y Y E Y Y Y Y E E E Y E E E E Y Y E E Y Y Y E E E E Y E Y Y E Y Y E E E Y E Y E Y Y E Y Y E E E E E Y Y E E E E Y E Y E E Y E E Y Y E Y Y Y Y Y Y E Y Y E E E E Y E Y E Y E Y E Y E Y Y Y E Y Y E E E Y Y Y Y Y Y E E E Y Y E Y E E E E E E Y Y Y E E E Y Y E Y E E E Y Y Y Y Y Y Y E Y E E Y Y E E E Y Y Y E Y E Y Y E Y Y Y Y Y Y E E Y E E Y E Y E E Y Y E Y Y Y E Y Y Y E E E Y E Y Y E Y E E E E E Y E E Y Y E Y Y E Y E Y Y E Y Y E Y E E E E Y Y E E E E E E Y Y E E Y Y Y Y Y E Y E Y Y E E E Y E E Y E Y Y E E E E E E E E E E Y E Y E E E E E E Y E E E Y E Y E E E Y Y Y E E Y E E Y E Y Y Y E E E E E Y Y E Y E E Y Y Y Y Y Y E E Y E Y E Y E E Y Y Y Y E Y Y Y E E E Y E E E Y Y Y E Y Y E E Y E Y E Y Y E E Y Y Y Y E Y E E E E Y Y Y E E E E E E E E Y Y E E Y Y E E Y Y E Y E Y E E Y E E E E Y Y Y E Y Y Y Y E E Y Y E E E Y Y Y Y E Y E E Y E E Y Y Y E Y E Y E E Y E E Y Y Y Y Y E E Y Y Y Y E Y E Y Y E Y Y E E Y E E E E E E Y E E Y Y Y Y E Y E Y E Y E Y E Y E E E Y E E Y Y Y E E E E E E Y Y Y E E Y E Y Y Y Y Y Y E E E Y Y Y E E Y E Y Y Y E E E E E E E Y E Y Y E E Y Y Y E E E Y E Y E E Y E E E E E E Y Y E Y Y E Y E Y Y E E Y E E E Y E E E Y Y Y E Y E E Y E Y Y Y Y Y E Y Y E E Y E E Y E Y E E Y E E Y E Y Y Y Y E E Y Y Y Y Y Y E E Y Y E E E E E Y E Y E E Y Y Y E Y Y E Y E E Y Y Y Y Y Y Y Y Y Y E Y E Y Y Y Y Y Y E Y Y Y E Y E Y Y Y E E E Y Y E Y Y E Y E E E Y Y Y Y Y E E Y E Y Y E E E E E E Y Y E Y E Y E Y Y E E E E Y E E E Y Y Y E Y Y Y E E E Y E E Y Y E Y E Y E E Y Y E E E E Y E Y Y Y Y E E E Y Y Y Y Y Y Y Y E E Y Y E E Y Y E E Y E Y E Y Y E Y Y Y Y E E E Y E E E E Y Y E E Y Y Y E E E E Y E Y Y E Y Y E E E Y E Y E Y Y E Y Y E E E E E Y Y E E E E Y E Y E E Y E E Y Y E Y Y Y Y Y Y E Y Y E E E E Y E Y E Y E Y E Y E Y Y Y E Y Y E E E Y Y Y Y Y Y E E E Y Y E Y E E E E E E Y Y Y E E E Y Y E Y E E E Y Y Y Y Y Y Y E Y E E Y Y E E E Y Y Y E Y E Y Y E Y Y Y Y Y Y E E Y E E Y E Y E E Y Y E Y Y Y E Y Y Y E E E Y E Y Y E Y E E E E E Y E E Y Y E Y Y E Y E Y Y E Y Y E Y E E E E Y Y E E E E E E Y Y E E Y Y Y Y Y E Y E Y Y E E E Y E E Y E Y Y E E E E E E E E E E Y E Y E E E E E E Y E E E Y E Y E E E Y Y Y E E Y E E Y E Y Y Y E E E E E Y Y E Y E E Y Y Y Y Y Y E E Y E Y E Y E E Y Y Y Y E Y Y Y E E E Y E E E Y Y Y E Y Y E E Y E Y E Y Y E E Y Y Y Y E Y E E E E Y Y Y E E E E E E E E Y Y E E Y Y E E Y Y E Y E Y E E Y E E E E Y Y Y E Y Y Y Y E E Y Y E E E Y Y Y Y E Y E E Y E E Y Y Y E Y E Y E E Y E E Y Y Y Y Y E E Y Y Y Y E Y E Y Y E Y Y E E Y E E E E E E Y E E Y Y Y Y E Y E Y E Y E Y E Y E E E Y E E Y Y Y E E E E E E Y Y Y E E Y E Y Y Y Y Y Y E E E Y Y Y E E Y E Y Y Y E E E E E E E Y E Y Y E E Y Y Y E E E Y E Y E E Y E E E E E E Y Y E Y Y E Y E Y Y E E Y E E E Y E E E Y Y Y E Y E E Y E Y Y Y Y Y E Y Y E E Y E E Y E Y E E Y E E Y E Y Y Y Y E E Y Y Y Y Y Y E E Y Y E E E E E Y E Y E E Y Y Y E Y Y E Y E E Y Y Y Y Y Y Y Y Y Y E Y E Y Y Y Y Y Y E Y Y Y E Y E Y Y Y E E E Y Y E Y Y E Y E E E Y Y Y Y Y E E Y E Y Y E E E E E E Y Y E Y E Y E Y Y E E E E Y E E E Y Y Y E Y Y Y E E E Y E E Y Y E Y E Y E E Y Y E E E E Y E Y Y Y Y E E E Y Y Y Y Y Y Y Y E E Y Y E E Y Y E E Y E Y E Y Y E Y Y Y Y E E E Y E E E E Y Y E E Y Y Y E E E E Y E Y Y E Y Y E E E Y E Y E Y Y E Y Y E E E E E Y Y E E E E Y E Y E E Y E E Y Y E Y Y Y Y Y Y E Y Y E E E E Y E Y E Y E Y E Y E Y Y Y E Y Y E E E Y Y Y Y Y Y E E E Y Y E Y E E E E E E Y Y Y E E E Y Y E Y E E E Y Y Y Y Y Y Y E Y E E Y Y E E E Y Y Y E Y E Y Y E Y Y Y Y Y Y E E Y E E Y E Y E E Y Y E Y Y Y E Y Y Y E E E Y E Y Y E Y E E E E E Y E E Y Y E Y Y E Y E Y Y E Y Y E Y E E E E Y Y E E E E E E Y Y E E Y Y Y Y Y E Y E Y Y E E E Y E E Y E Y Y E E E E E E E E E E Y E Y E E E E E E Y E E E Y E Y E E E Y Y Y E E Y E E Y E Y Y Y E E E E E Y Y E Y E E Y Y Y Y Y Y E E Y E Y E Y E E Y Y Y Y E Y Y Y E E E Y E E E Y Y Y E Y Y E E Y E Y E Y Y E E Y Y Y Y E Y E E E E Y Y Y E E E E E E E E Y Y E E Y Y E E Y Y E Y E Y E E Y E E E E Y Y Y E Y Y Y Y E E Y Y E E E Y Y Y Y E Y E E Y E E Y Y Y E Y E Y E E Y E E Y Y Y Y Y E E Y Y Y Y E Y E Y Y E Y Y E E Y E E E E E E Y E E Y Y Y Y E Y E Y E Y E Y E Y E E E Y E E Y Y Y E E E E E E Y Y Y E E Y E Y Y Y Y Y Y E E E Y Y Y E E Y E Y Y Y E E E E E E E Y E Y Y E E Y Y Y E E E Y E Y E E Y E E E E E E Y Y E Y Y E Y E Y Y E E Y E E E Y E E E Y Y Y E Y E E Y E Y Y Y Y Y E Y Y E E Y E E Y E Y E E Y E E Y E Y Y Y Y E E Y Y Y Y Y Y E E Y Y E E E E E Y E Y E E Y Y Y E Y Y E Y E E Y Y Y Y Y Y Y Y Y Y E Y E Y Y Y Y Y Y E Y Y Y E Y E Y Y Y E E E Y Y E Y Y E Y E E E Y Y Y Y Y E E Y E Y Y E E E E E E Y Y E Y E Y E Y Y E E E E Y E E E Y Y Y E Y Y Y E E E Y E E Y Y E Y E Y E E Y Y E E E E Y E Y Y Y Y E E E Y Y Y Y Y Y Y Y E E Y Y E E Y Y E E Y E Y E Y Y E Y Y Y Y E E E Y E E E E Y Y E E Y Y Y E E E E Y E Y Y E Y Y E E E Y E Y E Y Y E Y Y E E E E E Y Y E E E E Y E Y E E Y E E Y Y E Y Y Y Y Y Y E Y Y E E E E Y E Y E Y E Y E Y E Y Y Y E Y Y E E E Y Y Y Y Y Y E E E Y Y E Y E E E E E E Y Y Y E E E Y Y E Y E E E Y Y Y Y Y Y Y E Y E E Y Y E E E Y Y Y E Y E Y Y E Y Y Y Y Y Y E E Y E E Y E Y E E Y Y E Y Y Y E Y Y Y E E E Y E Y Y E Y E E E E E Y E E Y Y E Y Y E Y E Y Y E Y Y E Y E E E E Y Y E E E E E E Y Y E E Y Y Y Y Y E Y E Y Y E E E Y E E Y E Y Y E E E E E E E E E E Y E Y E E E E E E Y E E E Y E Y E E E Y Y Y E E Y E E Y E Y Y Y E E E E E Y Y E Y E E Y Y Y Y Y Y E E Y E Y E Y E E Y Y Y Y E Y Y Y E E E Y E E E Y Y Y E Y Y E E Y E Y E Y Y E E Y Y Y Y E Y E E E E Y Y Y E E E E E E E E Y Y E E Y Y E E Y Y E Y E Y E E Y E E E E Y Y Y E Y Y Y Y E E Y Y E E E Y Y Y Y E Y E E Y E E Y Y Y E Y E Y E E Y E E Y Y Y Y Y E E Y Y Y Y E Y E Y Y E Y Y E E Y E E E E E E Y E E Y Y Y Y E Y E Y E Y E Y E Y E E E Y E E Y Y Y E E E E E E Y Y Y E E Y E Y Y Y Y Y Y E E E Y Y Y E E Y E Y Y Y E E E E E E E Y E Y Y E E Y Y Y E E E Y E Y E E Y E E E E E E Y Y E Y Y E Y E Y Y E E Y E E E Y E E E Y Y Y E Y E E Y E Y Y Y Y Y E Y Y E E Y E E Y E Y E E Y E E Y E Y Y Y Y E E Y Y Y Y Y Y E E Y Y E E E E E Y E Y E E Y Y Y E Y Y E Y E E Y Y Y Y Y Y Y Y Y Y E Y E Y Y Y Y Y Y E Y Y Y E Y E Y Y Y E E E Y Y E Y Y E Y E E E Y Y Y Y Y E E Y E Y Y E E E E E E Y Y E Y E Y E Y Y E E E E Y E E E Y Y Y E Y Y Y E E E Y E E Y Y E Y E Y E E Y Y E E E E Y E Y Y Y Y E E E Y Y Y Y Y Y Y Y E E Y Y E E Y Y E E Y E Y E Y Y E Y Y Y Y E E E Y E E E E Y Y E E Y Y Y E E E E Y E Y Y E Y Y E E E Y E Y E Y Y E Y Y E E E E E Y Y E E E E Y E Y E E Y E E Y Y E Y Y Y Y Y Y E Y Y E E E E Y E Y E Y E Y E Y E Y Y Y E Y Y E E E Y Y Y Y Y Y E E E Y Y E Y E E E E E E Y Y Y E E E Y Y E Y E E E Y Y Y Y Y Y Y E Y E E Y Y E E E Y Y Y E Y E Y Y E Y Y Y Y Y Y E E Y E E Y E Y E E Y Y E Y Y Y E Y Y Y E E E Y E Y Y E Y E E E E E Y E E Y Y E Y Y E Y E Y Y E Y Y E Y E E E E Y Y E E E E E E Y Y E E Y Y Y Y Y E Y E Y Y E E E Y E E Y E Y Y E E E E E E E E E E Y E Y E E E E E E Y E E E Y E Y E E E Y Y Y E E Y E E Y E Y Y Y E E E E E Y Y E Y E E Y Y Y Y Y Y E E Y E Y E Y E E Y Y Y Y E Y Y Y E E E Y E E E Y Y Y E Y Y E E Y E Y E Y Y E E Y Y Y Y E Y E E E E Y Y Y E E E E E E E E Y Y E E Y Y E E Y Y E Y E Y E E Y E E E E Y Y Y E Y Y Y Y E E Y Y E E E Y Y Y Y E Y E E Y E E Y Y Y E Y E Y E E Y E E Y Y Y Y Y E E Y Y Y Y E Y E Y Y E Y Y E E Y E E E E E E Y E E Y Y Y Y E Y E Y E Y E Y E Y E E E Y E E Y Y Y E E E E E E Y Y Y E E Y E Y Y Y Y Y Y E E E Y Y Y E E Y E Y Y Y E E E E E E E Y E Y Y E E Y Y Y E E E Y E Y E E Y E E E E E E Y Y E Y Y E Y E Y Y E E Y E E E Y E E E Y Y Y E Y E E Y E Y Y Y Y Y E Y Y E E Y E E Y E Y E E Y E E Y E Y Y Y Y E E Y Y Y Y Y Y E E Y Y E E E E E Y E Y E E Y Y Y E Y Y E Y E E Y Y Y Y Y Y Y Y Y Y E Y E Y Y Y Y Y Y E Y Y Y E Y E Y Y Y E E E Y Y E Y Y E Y E E E Y Y Y Y Y E E Y E Y Y E E E E E E Y Y E Y E Y E Y Y E E E E Y E E E Y Y Y E Y Y Y E E E Y E E Y Y E Y E Y E E Y Y E E E E Y E Y Y Y Y E E E Y Y Y Y Y Y Y Y E E Y Y E E Y Y E E Y E Y E Y Y E Y Y Y Y E E E Y E E E E Y Y E E Y Y Y E E E E Y E Y Y E Y Y E E E Y E Y E Y Y E Y Y E E E E E Y Y E E E E Y E Y E E Y E E Y Y E Y Y Y Y Y Y E Y Y E E E E Y E Y E Y E Y E Y E Y Y Y E Y Y E E E Y Y Y Y Y Y E E E Y Y E Y E E E E E E Y Y Y E E E Y Y E Y E E E Y Y Y Y Y Y Y E Y E E Y Y E E E Y Y Y E Y E