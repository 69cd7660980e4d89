SIMPLE  =                    T                                                  BITPIX  =                   16                                                  NAXIS   =                    2                                                  NAXIS1  =                  192                                                  NAXIS2  =                  160                                                  EXPTIME =                   60                                                  DATE-OBS= '2027-01-06T21:02:10'                                                 END                                                                                                                                                                                                                                                                                                                                                                                                                                                                                                                                                                                                                                                                                                                                                                                                                                                                                                                                                                                                                                                                                                                                                                                                                                                                                                                                                                                                                                                                                                                                                                                                                                                                                                                                                                                                                                                                                                                                                                                                                                                                                                                                                                                                                                                                                                                                                                                                              Y Y E Y Y Y Y Y Y E E Y E E Y E Y E E Y Y E Y Y Y E Y Y Y E E E Y E Y Y E Y E E E E E Y E E Y Y E Y Y E Y E Y Y E Y Y E Y E E E E Y Y E E E E E E Y Y E E Y Y Y Y Y E Y E Y Y E E E Y E E Y E Y Y E E E E E E E E E E Y E Y E E E E E E Y E E E Y E Y E E E Y Y Y E E Y E E Y E Y Y Y E E E E E Y Y E Y E E Y Y Y Y Y Y E E Y E Y E Y E E Y Y Y Y E Y Y Y E E E Y E E E Y Y Y E Y Y E E Y E Y E Y Y E E Y Y Y Y E Y E E E E Y Y Y E E E E E E E E Y Y E E Y Y E E Y Y E Y E Y E E Y E E E E Y Y Y E Y Y Y Y E E Y Y E E E Y Y Y Y E Y E E Y E E Y Y Y E Y E Y E E Y E E Y Y Y Y Y E E Y Y Y Y E Y E Y Y E Y Y E E Y E E E E E E Y E E Y Y Y Y E Y E Y E Y E Y E Y E E E Y E E Y Y Y E E E E E E Y Y Y E E Y E Y Y Y Y Y Y E E E Y Y Y E E Y E Y Y Y E E E E E E E Y E Y Y E E Y Y Y E E E Y E Y E E Y E E E E E E Y Y E Y Y E Y E Y Y E E Y E E E Y E E E Y Y Y E Y E E Y E Y Y Y Y Y E Y Y E E Y E E Y E Y E E Y E E Y E Y Y Y Y E E Y Y Y Y Y Y E E Y Y E E E E E Y E Y E E Y Y Y E Y Y E Y E E Y Y Y Y Y Y Y Y Y Y E Y E Y Y Y Y Y Y E Y Y Y E Y E Y Y Y E E E Y Y E Y Y E Y E E E Y Y Y Y Y E E Y E Y Y E E E E E E Y Y E Y E Y E Y Y E E E E Y E E E Y Y Y E Y Y Y E E E Y E E Y Y E Y E Y E E Y Y E E E E Y E Y Y Y Y E E E Y Y Y Y Y Y Y Y E E Y Y E E Y Y E E Y E Y E Y Y E Y Y Y Y E E E Y E E E E Y Y E E Y Y Y E E E E Y E Y Y E Y Y E E E Y E Y E Y Y E Y Y E E E E E Y Y E E E E Y E Y E E Y E E Y Y E Y Y Y Y Y Y E Y Y E E E E Y E Y E Y E Y E Y E Y Y Y E Y Y E E E Y Y Y Y Y Y E E E Y Y E Y E E E E E E Y Y Y E E E Y Y E Y E E E Y Y Y Y Y Y Y E Y E E Y Y E E E Y Y Y E Y E Y Y E Y Y Y Y Y Y E E Y E E Y E Y E E Y Y E Y Y Y E Y Y Y E E E Y E Y Y E Y E E E E E Y E E Y Y E Y Y E Y E Y Y E Y Y E Y E E E E Y Y E E E E E E Y Y E E Y Y Y Y Y E Y E Y Y E E E Y E E Y E Y Y E E E E E E E E E E Y E Y E E E E E E Y E E E Y E Y E E E Y Y Y E E Y E E Y E Y Y Y E E E E E Y Y E Y E E Y Y Y Y Y Y E E Y E Y E Y E E Y Y Y Y E Y Y Y E E E Y E E E Y Y Y E Y Y E E Y E Y E Y Y E E Y Y Y Y E Y E E E E Y Y Y E E E E E E E E Y Y E E Y Y E E Y Y E Y E Y E E Y E E E E Y Y Y E Y Y Y Y E E Y Y E E E Y Y Y Y E Y E E Y E E Y Y Y E Y E Y E E Y E E Y Y Y Y Y E E Y Y Y Y E Y E Y Y E Y Y E E Y E E E E E E Y E E Y Y Y Y E Y E Y E Y E Y E Y E E E Y E E Y Y Y E E E E E E Y Y Y E E Y E Y Y Y Y Y Y E E E Y Y Y E E Y E Y Y Y E E E E E E E Y E Y Y E E Y Y Y E E E Y E Y E E Y E E E E E E Y Y E Y Y E Y E Y Y E E Y E E E Y E E E Y Y Y E Y E E Y E Y Y Y Y Y E Y Y E E Y E E Y E Y E E Y E E Y E Y Y Y Y E E Y Y Y Y Y Y E E Y Y E E E E E Y E Y E E Y Y Y E Y Y E Y E E Y Y Y Y Y Y Y Y Y Y E Y E Y Y Y Y Y Y E Y Y Y E Y E Y Y Y E E E Y Y E Y Y E Y E E E Y Y Y Y Y E E Y E Y Y E E E E E E Y Y E Y E Y E Y Y E E E E Y E E E Y Y Y E Y Y Y E E E Y E E Y Y E Y E Y E E Y Y E E E E Y E Y Y Y Y E E E Y Y Y Y Y Y Y Y E E Y Y E E Y Y E E Y E Y E Y Y E Y Y Y Y E E E Y E E E E Y Y E E Y Y Y E E E E Y E Y Y E Y Y E E E Y E Y E Y Y E Y Y E E E E E Y Y E E E E Y E Y E E Y E E Y Y E Y Y Y Y Y Y E Y Y E E E E Y E Y E Y E Y E Y E Y Y Y E Y Y E E E Y Y Y Y Y Y E E E Y Y E Y E E E E E E Y Y Y E E E Y Y E Y E E E Y Y Y Y Y Y Y E Y E E Y Y E E E Y Y Y E Y E Y Y E Y Y Y Y Y Y E E Y E E Y E Y E E Y Y E Y Y Y E Y Y Y E E E Y E Y Y E Y E E E E E Y E E Y Y E Y Y E Y E Y Y E Y Y E Y E E E E Y Y E E E E E E Y Y E E Y Y Y Y Y E Y E Y Y E E E Y E E Y E Y Y E E E E E E E E E E Y E Y E E E E E E Y E E E Y E Y E E E Y Y Y E E Y E E Y E Y Y Y E E E E E Y Y E Y E E Y Y Y Y Y Y E E Y E Y E Y E E Y Y Y Y E Y Y Y E E E Y E E E Y Y Y E Y Y E E Y E Y E Y Y E E Y Y Y Y E Y E E E E Y Y Y E E E E E E E E Y Y E E Y Y E E Y Y E Y E Y E E Y E E E E Y Y Y E Y Y Y Y E E Y Y E E E Y Y Y Y E Y E E Y E E Y Y Y E Y E Y E E Y E E Y Y Y Y Y E E Y Y Y Y E Y E Y Y E Y Y E E Y E E E E E E Y E E Y Y Y Y E Y E Y E Y E Y E Y E E E Y E E Y Y Y E E E E E E Y Y Y E E Y E Y Y Y Y Y Y E E E Y Y Y E E Y E Y Y Y E E E E E E E Y E Y Y E E Y Y Y E E E Y E Y E E Y E E E E E E Y Y E Y Y G ^ M ^ [ E E Y E E E Y E E E Y Y Y E Y E E Y E Y Y Y Y Y E Y Y E E Y E E Y E Y E E Y E E Y E Y Y Y Y E E Y Y Y Y Y Y E E Y Y E E E E E Y E Y E E Y Y Y E Y Y E Y E E Y Y Y Y Y Y Y Y Y Y E Y E Y Y Y Y Y Y E Y Y Y E Y E Y Y Y E E E Y Y E Y Y E Y E E E Y Y Y Y Y E E Y E Y Y E E E E E E Y Y E Y E Y E Y Y E E E E Y E E E Y Y Y E Y Y Y E E E Y E E Y Y E Y E Y E E Y Y E E E E Y E Y Y Y ] ` ~!  ~ t ] Y Y Y Y Y E E Y Y E E Y Y E E Y E Y E Y Y E Y Y Y Y E E E Y E E E E Y Y E E Y Y Y E E E E Y E Y Y E Y Y E E E Y E Y E Y Y E Y Y E E E E E Y Y E E E E Y E Y E E Y E E Y Y E Y Y Y Y Y Y E Y Y E E E E Y E Y E Y E Y E Y E Y Y Y E Y Y E E E Y Y Y Y Y Y E E E Y Y E Y E E E E E E Y Y Y E E E Y Y E Y E E E Y Y Y Y Y Y Y E Y E E Y Y E E E Y Y Y E Y E Y Y E Y Y Y Y Y Y E E Y G `!.# $~# !  t [ E Y Y Y E Y Y Y E E E Y E Y Y E Y E E E E E Y E E Y [ K b _ G Y E Y Y E Y Y E Y E E E E Y Y E E E E E E Y Y E E Y Y Y Y Y E Y E Y Y E E E Y E E Y E Y Y E E E E E E E E E E Y E Y E E E E E E Y E E E Y E Y E E E Y Y Y E E Y E E Y E Y Y Y E E E E E Y Y E Y E E Y Y Y Y Y Y E E Y E Y E Y E E Y Y Y Y E Y Y Y E E E Y E E E Y Y Y E Y Y E E Y E Y E Y Y E E Y Y Y Y E Y E E J ~#2* / * #  ~ J E E E E Y Y E E Y Y E E Y Y E Y E Y E E Y E E E E ] y ~!  ~ y ] Y E E Y Y E E E Y Y Y Y E Y E E Y E E Y Y Y E Y E Y E E Y E E Y Y Y Y Y E E Y Y Y Y E Y E Y Y E Y Y E E Y E E E E E E Y E E Y Y Y Y E Y E Y E Y E Y E Y E E E Y E E Y Y Y E E E E E E Y Y Y G M e M [ Y Y Y Y Y E E E Y Y Y E E Y E Y Y Y E E E E E E E Y E Y Y E E Y Y Y E E E Y E Y E E Y E E E E E E Y Y E a! $~/ 6f/ $~!  M Y E E E Y E E E Y Y Y E Y E E Y E Y Y Y Y Y E Y [ e!;#~%8#~!O e [ E E Y E E Y E Y Y Y Y E E Y Y Y Y Y Y E E Y Y E E E E F ^ M ^ F E Y Y Y E Y Y E Y E E Y Y Y Y Y Y Y Y Y Y E Y E Y Y Y Y Y Y E Y Y Y E Y E Y Y Y E E E Y Y E Y Y E Y E E E Y Y Y Y Y E E ^ n! !.!  n J E E E Y Y E Y E Y E Y Y E E E E Y E E E Y Y Y E Y Y Y E E E Y E E Y Y E Y E Y E E Y Y E E E E Y E Y Y ^ ~# * / * #2 ~ ^ Y Y Y Y E E Y Y E E Y Y E E Y E Y E Y Y E Y Y Y _ ~#~+~1J+~#~ ~ K Y Y E E Y Y Y E E E E Y E Y Y E Y Y E E E Y E Y E Y \ _ ~!  ~ _ H E E Y Y E E E E Y E Y E E Y E E Y Y E Y Y Y Y Y Y E Y Y E E E E Y E Y E Y E Y E Y E Y Y Y E Y Y E E E Y Y Y Y Y Y E G n!~$~&~$~!~ n G E E E Y Y Y E E E Y Y E Y E E E Y Y Y Y Y Y Y E Y E E Y Y E E E Y Y Y E Y E Y Y E Y Y Y Y Y Y E E Y G `!.# $~# !  t [ E Y Y Y E Y Y Y E E E Y E Y Y E Y E E E E E Y E N! %L16: 1J%8!  N Y Y E Y Y E Y E E E E Y Y E E E E E E Y Y E E Y Y Z s!$# $r# !$ s F E E Y E E Y E Y Y E E E E E E E E E E Y E Y E E E E E E Y E E E Y E Y E E E Y Y Y E E Y E E Y E Y Y Y E E E E E Y a! $~/ 6s/ $~!  a Y Y E E Y E Y E Y E E Y Y Y Y E Y Y Y E E E Y E E E Y Y Y E Y Y E E Y E Y E Y Y E E Y Y Y Y E Y E E E I t ~!  ~ ` I E E E E E Y Y E E Y Y E E Y Y E Y E Y E E Y E E E K ~#~+~16+~#~ ~ _ E E Y Y E E E Y Y Y Y E Y E E Y E E Y Y Y E Y E Y J ~# )~.J)~#  ~ ^ Y E E Y Y Y Y E Y E Y Y E Y Y E E Y E E E E E E Y E E Y Y Y Y E Y E Y E Y E Y E Y E E E Y E E Y Y Y E E E E E E Y e!.&~6sA~6s' !. e Y Y Y E E E Y Y Y E E Y E Y Y Y E E E E E E E Y E Y Y E E Y Y Y E E E Y E Y E E Y E E E E E E Y Y E Y Y G ^ M ^ [ E E Y E E E Y E E E Y Y Y E Y E E Y E Y Y Y Y Y E Y [ e!;#~%8#~!O e [ E E Y E E Y E Y Y Y Y E E Y Y Y Y Y Y E E Y Y E E M ~$^.^5f.^$^ ~ a Y Y E Y Y E Y E E Y Y Y Y Y Y Y Y Y Y E Y E Y Y Y Y Y Y E Y Y Y E Y E Y Y Y E E E Y Y E Y Y E Y E E E Y Y Y Y Y E M! $~/ 6~/ $~!  M E E Y Y E Y E Y E Y Y E E E E Y E E E Y Y Y E Y Y Y E E E Y E E Y Y E Y E Y E E Y Y E E E E Y E Y Y Y Y E E E Y Y Y Y Y Y Y Y E E Y Y E E Y Y E E Y E Y E Y Y E Y Y Y Y I e ~!  ~ e I E Y Y E E Y Y Y E E E E Y E Y Y E Y Y E E E Y E Y E ^ ~# )~.^)~#  ~ J E Y Y E E E E Y E Y E E Y E E Y Y E Y Y Y Y Y Y E Y Y E E E E Y E Y E Y E Y E Y E Y Y Y E Y Y E E E Y Y Y Y Y Y E G n!~$~&~$~!~ n G E E E Y Y Y E E E Y Y E Y E E E Y Y Y Y Y Y Y E Y E E Y Y E E E Y Y Y E Y E Y Y E Y Y Y Y Y Y E E Y E E Y E Y E E Y Y E Y Y Y E Y Y Y E E E Y E Y Y E Y E E E E E Y E E Y [ K b _ G Y E Y Y E Y Y E Y E E E E Y Y E E E E E E Y Y E E Y Y Z s!$# $r# !$ s F E E Y E E Y E Y Y E E E E E E E E E E Y E Y E E E E E E Y E E E Y E Y E E E Y Y Y E E Y E E Y E Y Y Y E E E E E Y Y J ~! ! !  ~ ^ Y Y Y E E Y E Y E Y E E Y Y Y Y E Y Y Y E E E Y E E E Y Y Y E Y Y E E Y E Y E Y Y E E Y Y Y Y E Y E E E E Y Y Y E E E E E E E E Y Y E E Y Y E E Y Y E Y E Y E E Y E E E E Y Y Y E Y Y Y Y E E Y Y E E E Y Y Y Y E Y E E Y E E Y Y Y E Y E Y E H s ~ ~ ~ s \ Y Y E E Y Y Y Y E Y E Y Y E Y Y E E Y E E E E E E Y E E Y Y Y Y E Y E Y E Y E Y E Y E E E Y E E Y Y Y E E E E E E Y Y Y G M e M [ Y Y Y Y Y E E E Y Y Y E E Y E Y Y Y E E E E E E E Y E Y Y E E Y Y Y E E E Y E Y E E Y E E E E E E Y Y E Y Y E Y E Y Y E E Y E E E Y E E E Y Y Y E Y E E Y E Y Y Y Y Y E Y Y E E Y E E Y E Y E E Y E E Y E Y Y Y Y E E Y Y Y Y Y Y E E Y Y E E E E F ^ M ^ F E Y Y Y E Y Y E Y E E Y Y Y Y Y Y Y Y Y Y E Y E Y Y Y Y Y Y E Y Y Y E Y E Y Y Y E E E Y Y E Y Y E Y E E E Y Y Y Y Y E E Y E Y Y E E E E E E Y Y E Y E Y E Y Y E E E E Y E E E Y Y Y E Y Y Y E E E Y E E Y Y E Y E Y E E Y Y E E E E Y E Y Y Y Y E E E Y Y Y Y Y Y Y Y E E Y Y E E Y Y E E Y E Y E Y Y E Y Y Y Y E E E Y E E E E Y Y E E Y Y Y E E E E Y E Y Y E Y Y E E E Y E Y E Y Y E Y Y E E E E E Y Y E E E E Y E Y E E Y E E Y Y E Y Y Y Y Y Y E Y Y E E E E Y E Y E Y E Y E Y E Y Y Y E Y Y E E E Y Y Y Y Y Y E E E Y Y E Y E E E E E E Y Y Y E E E Y Y E Y E E E Y Y Y Y Y Y Y E Y E E Y Y E E E Y Y Y E Y E Y Y E Y Y Y Y Y Y E E Y E E Y E Y E E Y Y E Y Y Y E Y Y Y E E E Y E Y Y E Y E E E E E Y E E Y Y E Y Y E Y E Y Y E Y Y E Y E E E E Y Y E E E E E E Y Y E E Y Y Y Y Y E Y E Y Y E E E Y E E Y E Y Y E E E E E E E E E E Y E Y E E E E E E Y E E E Y E Y E E E Y Y Y E E Y E E Y E Y Y Y E E E E E Y Y E Y E E Y Y Y Y Y Y E E Y E Y E Y E E Y Y Y Y E Y Y Y E E E Y E E E Y Y Y E Y Y E E Y E Y E Y Y E E Y Y Y Y E Y E E E E Y Y Y E E E E E E E E Y Y E E Y Y E E Y Y E Y E Y E E Y E E E E Y Y Y E Y Y Y Y E E Y Y E E E Y Y Y Y E Y E E Y E E Y Y Y E Y E Y E E Y E E Y Y Y Y Y E E Y Y Y Y E Y E Y Y E Y Y E E Y E E E E E E Y E E Y Y Y Y E Y E Y E Y E Y E Y E E E Y E E Y Y Y E E E E E E Y Y Y E E Y E Y Y Y Y Y Y E E E Y Y Y E E Y E Y Y Y E E E E E E E Y E Y Y E E Y Y Y E E E Y E Y E E Y E E E E E E Y Y E Y Y E Y E Y Y E E Y E E E Y E E E Y Y Y E Y E E Y E Y Y Y Y Y E Y Y E E Y E E Y E Y E E Y E E Y E Y Y Y Y E E Y Y Y Y Y Y E E Y Y E E E E E Y E Y E E Y Y Y E Y Y E Y E E Y Y Y Y Y Y Y Y Y Y E Y E Y Y Y Y Y Y E Y Y Y E Y E Y Y Y E E E Y Y E Y Y E Y E E E Y Y Y Y Y E E Y E Y Y E E E E E E Y Y E Y E Y E Y Y E E E E Y E E E Y Y Y E Y Y Y E E E Y E E Y Y E Y E Y E E Y Y E E E E Y E Y Y Y Y E E E Y Y Y Y Y Y Y Y E E Y Y E E Y Y E E Y E Y E Y Y E Y Y Y Y E E E Y E E E E Y Y E E Y Y Y E E E E Y E Y Y E Y Y E E E Y E Y E Y Y E Y Y E E E E E Y Y E E E E Y E Y E E Y E E Y Y E Y Y Y Y Y Y E Y Y E E E E Y E Y E Y E Y E Y E Y Y Y E Y Y E E E Y Y Y Y Y Y E E E Y Y E Y E E E E E E Y Y Y E E E Y Y E Y E E E Y Y Y Y Y Y Y E Y E E Y Y E E E Y Y Y E Y E Y Y E Y Y Y Y Y Y E E Y E E Y E Y E E Y Y E Y Y Y E Y Y Y E E E Y E Y Y E Y E E E E E Y E E Y Y E Y Y E Y E Y Y E Y Y E Y E E E E Y Y E E E E E E Y Y E E Y Y Y Y Y E Y E Y Y E E E Y E E Y E Y Y E E E E E E E E E E Y E Y E E E E E E Y E E E Y E Y E E E Y Y Y E E Y E E Y E Y Y Y E E E E E Y Y E Y E E Y Y Y Y Y Y E E Y E Y E Y E E Y Y Y Y E Y Y Y E E E Y E E E Y Y Y E Y Y E E Y E Y E Y Y E E Y Y Y Y E Y E E E E Y Y Y E E E E E E E E Y Y E E Y Y E E Y Y E Y E Y E E Y E E E E Y Y Y E Y Y Y Y E E Y Y E E E Y Y Y Y E Y E E Y E E Y Y Y E Y E Y E E Y E E Y Y Y Y Y E E Y Y Y Y E Y E Y Y E Y Y E E Y E E E E E E Y E E Y Y Y Y E Y E Y E Y E Y E Y E E E Y E E Y Y Y E E E E E E Y Y Y E E Y E Y Y Y Y Y Y E E E Y Y Y E E Y E Y Y Y E E E E E E E Y E Y Y E E Y Y Y E E E Y E Y E E Y E E E E E E Y Y E Y Y E Y E Y Y E E Y E E E Y E E E Y Y Y E Y E E Y E Y Y Y Y Y E Y Y E E Y E E Y E Y E E Y E E Y E Y Y Y Y E E Y Y Y Y Y Y E E Y Y E E E E E Y E Y E E Y Y Y E Y Y E Y E E Y Y Y Y Y Y Y Y Y Y E Y E Y Y Y Y Y Y E Y Y Y E Y E Y Y Y E E E Y Y E Y Y E Y E E E Y Y Y Y Y E E Y E Y Y E E E E E E Y Y E Y E Y E Y Y E E E E Y E E E Y Y Y E Y Y Y E E E Y E E Y Y E Y E Y E E Y Y E E E E Y E Y Y Y Y E E E Y Y Y Y Y Y Y Y E E Y Y E E Y Y E E Y E Y E Y Y E Y Y Y Y E E E Y E E E E Y Y E E Y Y Y E E E E Y E Y Y E Y Y E E E Y E Y E Y Y E Y Y E E E E E Y Y E E E E Y E Y E E Y E E Y Y E Y Y Y Y Y Y E Y Y E E E E Y E Y E Y E Y E Y E Y Y Y E Y Y E E E Y Y Y Y Y Y E E E Y Y E Y E E E E E E Y Y Y E E E Y Y E Y E E E Y Y Y Y Y Y Y E Y E E Y Y E E E Y Y Y E Y E Y Y E Y Y Y Y Y Y E E Y E E Y E Y E E Y Y E Y Y Y E Y Y Y E E E Y E Y Y E Y E E E E E Y E E Y Y E Y Y E Y E Y Y E Y Y E Y E E E E Y Y E E E E E E Y Y E E Y Y Y Y Y E Y E Y Y E E E Y E E Y E Y Y E E E E E E E E E E Y E Y E E E E E E Y E E E Y E Y E E E Y Y Y E E Y E E Y E Y Y Y E E E E E Y Y E Y E E Y Y Y Y Y Y E E Y E Y E Y E E Y Y Y Y E Y Y Y E E E Y E E E Y Y Y E Y Y E E Y E Y E Y Y E E Y Y Y Y E Y E E E E Y Y Y E E E E E E E E Y Y E E Y Y E E Y Y E Y E Y E E Y E E E E Y Y Y E Y Y Y Y E E Y Y E E E Y Y Y Y E Y E E Y E E Y Y Y E Y E Y E E Y E E Y Y Y Y Y E E Y Y Y Y E Y E Y Y E Y Y E E Y E E E E E E Y E E Y Y Y Y E Y E Y E Y E Y E Y E E E Y E E Y Y Y E E E E E E Y Y Y E E Y E Y Y Y Y Y Y E E E Y Y Y E E Y E Y Y Y E E E E E E E Y E Y Y E E Y Y Y E E E Y E Y E E Y E E E E E E Y Y E Y Y E Y E Y Y E E Y E E E Y E E E Y Y Y E Y E E Y E Y Y Y Y Y E Y Y E E Y E E Y E Y E E Y E E Y E Y Y Y Y E E Y Y Y Y Y Y E E Y Y E E E E E Y E Y E E Y Y Y E Y Y E Y E E Y Y Y Y Y Y Y Y Y Y E Y E Y Y Y Y Y Y E Y Y Y E Y E Y Y Y E E E Y Y E Y Y E Y E E E Y Y Y Y Y E E Y E Y Y E E E E E E Y Y E Y E Y E Y Y E E E E Y E E E Y Y Y E Y Y Y E E E Y E E Y Y E Y E Y E E Y Y E E E E Y E Y Y Y Y E E E Y Y Y Y Y Y Y Y E E Y Y E E Y Y E E Y E Y E Y Y E Y Y Y Y E E E Y E E E E Y Y E E Y Y Y E E E E Y E Y Y E Y Y E E E Y E Y E Y Y E Y Y E E E E E Y Y E E E E Y E Y E E Y E E Y Y E Y Y Y Y Y Y E Y Y E E E E Y E Y E Y E Y E Y E Y Y Y E Y Y E E E Y Y Y Y Y Y E E E Y Y E Y E E E E E E Y Y Y E E E Y Y E Y E E E Y Y Y Y Y Y Y E Y E E Y Y E E E Y Y Y E Y E Y Y E Y Y Y Y Y Y E E Y E E Y E Y E E Y Y E Y Y Y E Y Y Y E E E Y E Y Y E Y E E E E E Y E E Y Y E Y Y E Y E Y Y E Y Y E Y E E E E Y Y E E E E E E Y Y E E Y Y Y Y Y E Y E Y Y E E E Y E E Y E Y Y E E E E E E E E E E Y E Y E E E E E E Y E E E Y E Y E E E Y Y Y E E Y E E Y E Y Y Y E E E E E Y Y E Y E E Y Y Y Y Y Y E E Y E Y E Y E E Y Y Y Y E Y Y Y E E E Y E E E Y Y Y E Y Y E E Y E Y E Y Y E E Y Y Y Y E Y E E E E Y Y Y E E E E E E E E Y Y E E Y Y E E Y Y E Y E Y E E Y E E E E Y Y Y E Y Y Y Y E E Y Y E E E Y Y Y Y E Y E E Y E E Y Y Y E Y E Y E E Y E E Y Y Y Y Y E E Y Y Y Y E Y E Y Y E Y Y E E Y E E E E E E Y E E Y Y Y Y E Y E Y E Y E Y E Y E E E Y E E Y Y Y E E E E E E Y Y Y E E Y E Y Y Y Y Y Y E E E Y Y Y E E Y E Y Y Y E E E E E E E Y E Y Y E E Y Y Y E E E Y E Y E E Y E E E E E E Y Y E Y Y E Y E Y Y E E Y E E E Y E E E Y Y Y E Y E E Y E Y Y Y Y Y E Y Y E E Y E E Y E Y E E Y E E Y E Y Y Y Y E E Y Y Y Y Y Y E E Y Y E E E E E Y E Y E E Y Y Y E Y Y E Y E E Y Y Y Y Y Y Y Y Y Y E Y E Y Y Y Y Y Y E Y Y Y E Y E Y Y Y E E E Y Y E Y Y E Y E E E Y Y Y Y Y E E Y E Y Y E E E E E E Y Y E Y E Y E Y Y E E E E Y E E E Y Y Y E Y Y Y E E E Y E E Y Y E Y E Y E E Y Y E E E E Y E Y Y Y Y E E E Y Y Y Y Y Y Y Y E E Y Y E E Y Y E E Y E Y E Y Y E Y Y Y Y E E E Y E E E E Y Y E E Y Y Y E E E E Y E Y Y E Y Y E E E Y E Y E Y Y E Y Y E E E E E Y Y E E E E Y E Y E E Y E E Y Y E Y Y Y Y Y Y E Y Y E E E E Y E Y E Y E Y E Y E Y Y Y E Y Y E E E Y Y Y Y Y Y E E E Y Y E Y E E E E E E Y Y Y E E E Y Y E Y E E E Y Y Y Y Y Y Y E Y E E Y Y E E E Y Y Y E Y E Y Y E Y Y Y Y Y Y E E Y E E Y E Y E E Y Y E Y Y Y E Y Y Y E E E Y E Y Y E Y E E E E E Y E E Y Y E Y Y E Y E Y Y E Y Y E Y E E E E Y Y E E E E E E Y Y E E Y Y Y Y Y E Y E Y Y E E E Y E E Y E Y Y E E E E E E E E E E Y E Y E E E E E E Y E E E Y E Y E E E Y Y Y E E Y E E Y E Y Y Y E E E E E Y Y E Y E E Y Y Y Y Y Y E E Y E Y E Y E E Y Y Y Y E Y Y Y E E E Y E E E Y Y Y E Y Y E E Y E Y E Y Y E E Y Y Y Y E Y E E E E Y Y Y E E E E E E E E Y Y E E Y Y E E Y Y E Y E Y E E Y E E E E Y Y Y E Y Y Y Y E E Y Y E E E Y Y Y Y E Y E E Y E E Y Y Y E Y E Y E E Y E E Y Y Y Y Y E E Y Y Y Y E Y E Y Y E Y Y E E Y E E E E E E Y E E Y Y Y Y E Y E Y E Y E Y E Y E E E Y E E Y Y Y E E E E E E Y Y Y E E Y E Y Y Y Y Y Y E E E Y Y Y E E Y E Y Y Y E E E E E E E Y E Y Y E E Y Y Y E E E Y E Y E E Y E E E E E E Y Y E Y Y E Y E Y Y E E Y E E E Y E E E Y Y Y E Y E E Y E Y Y Y Y Y E Y Y E E Y E E Y E Y E E Y E E Y E Y Y Y Y E E Y Y Y Y Y Y E E Y Y E E E E E Y E Y E E Y Y Y E Y Y E Y E E Y Y Y Y Y Y Y Y Y Y E Y E Y Y Y Y Y Y E Y Y Y E Y E Y Y Y E E E Y Y E Y Y E Y E E E Y Y Y Y Y E E Y E Y Y E E E E E E Y Y E Y E Y E Y Y E E E E Y E E E Y Y Y E Y Y Y E E E Y E E Y Y E Y E Y E E Y Y E E E E Y E Y Y Y Y E E E Y Y Y Y Y Y Y Y E E Y Y E E Y Y E E Y E Y E Y Y E Y Y Y Y E E E Y E E E E Y Y E E Y Y Y E E E E Y E Y Y E Y Y E E E Y E Y E Y [ L c ` G E E E E Y Y E E E E Y E Y E E Y E E Y Y E Y Y Y Y Y Y E Y Y E E E E Y E Y E Y E Y E Y E Y Y Y E Y Y E E E Y Y Y Y Y Y E E E Y Y E Y E E E E E E Y Y Y E E E Y Y E Y E E E Y Y Y Y Y Y Y E Y E E Y Y E E E Y Y Y E Y E Y Y E Y Y Y Y Y Y E E Y E E Y E Y E E Y Y E Y Y Y E Y Y Y E E E Y E Y Y E Y E E E E E Y E E Y Y E Y Y E Y E Y Y E Y Y E Y E E E E Y Y E E E E E E Y Y E E Y Y ] { ~!  ~ g ] Y E E E Y E E Y E Y Y E E E E E E E E E E Y E Y E E E E E E Y E E E Y E Y E E E Y Y Y E E Y E E Y E Y Y Y E E E E E Y Y E Y E E Y Y Y Y Y Y E E Y E Y E Y E E Y Y Y Y E Y Y Y E E E Y E E E Y Y Y E Y Y E E Y E Y E Y Y E E Y Y Y Y E Y E E E E Y Y Y E G M P M G E E Y Y E E Y Y E E Y Y E Y E Y E E Y E E E E Y Y Y E Y Y Y Y E E Y Y E E E Y Y Y Y E Y E E Y E E Y Y Y E Y E [ g!Q$ %~$ !e { [ Y Y E E Y Y Y Y E Y E Y Y E Y Y E E Y E E E E E E Y E E Y Y Y Y E Y E Y E Y E Y E Y E E E Y E E Y Y Y E E E E E E Y Y Y E E Y E Y Y Y Y Y Y E E E Y Y Y E E Y E Y Y Y E E E E E E E Y E Y Y E E Y Y Y E E E Y E Y E E Y E E E E E E Y Y E Y Y E Y E ^ ~ ~! !  l J E Y E E E Y Y Y E Y E E Y E Y Y Y Y Y E Y Y E E Y E E Y E Y E E Y E E Y E Y Y Y Y E E Y Y Y Y Y Y E E Y Y E L ~$ ,~3 ,~$  ~ L Y Y Y E Y Y E Y E E Y Y Y Y Y Y Y Y Y Y E Y E Y Y Y Y Y Y E Y Y Y E Y E Y Y Y E E E Y Y E Y Y E Y E E E Y Y Y Y Y E E Y E [ ` P L G E E E Y Y E Y E Y E Y Y E E E E Y E E E Y Y Y E Y Y Y E E E Y E E Y Y E Y E Y E E Y Y E E E E Y E Y Y Y Y E E G ~!~$f&t$f!~ ~ [ E E Y Y E E Y Y E E Y E Y E Y Y E Y Y Y Y E E E [ K N K G Y Y E E Y Y Y E E E E Y E Y Y E Y Y E E E Y E Y O! %~2~<,3 %~!  O E E Y Y E E E E Y E Y E E Y E E Y Y E Y Y Y Y Y Y E Y Y E E E E Y E Y E Y E Y E Y E Y Y Y E Y Y E E E Y Y Y Y Y Y E E E ^ } ~!  ~ i J E E E Y Y Y E E E Y Y E Y E E E Y Y Y Y Y Y Y E Y E E Y Y E E E Y Y Y E Y E Y Y E Y Y Y Y Y Y E E Y E E Y E a ~$R.85@.$$f!  a E Y Y Y E E E Y E Y Y E Y E E E E E Y E E Y Y I y ~!  ~ e ] Y E Y Y E Y E E E E Y Y E E E E E E Y Y E E Y ` ~$ ,~2~,~$  ~ ` E E E Y E E Y E Y Y E E E E E E E E E E Y E Y E E E E E E Y E E E Y E Y E E E Y Y Y E E Y E E Y E Y Y Y E E E E E Y Y G }!\$ & $ !p } [ Y E E Y E Y E Y E E Y Y Y Y E Y Y Y E E E Y E E E Y Y Y E Y Y E E Y E Y E Y Y E E Y Y Y Y E Y E E E E Y Y d! &`5,?~5,&`!  P Y Y E E Y Y E E Y Y E Y E Y E E Y E E E E Y [ y!>#~%]#~!R e G Y Y E E E Y Y Y Y E Y E E Y E E Y Y Y E Y E [ g!Q$ %~$ !e { [ Y Y E E Y Y Y Y E Y E Y Y E Y Y E E Y E E E E E E Y E E Y Y Y Y E Y E Y E Y E Y E Y E E E Y E E Y Y Y E E E E E E Y Y ` ~$ -"3~-"$ !  ` Y Y E E E Y Y Y E E Y E Y Y Y E E E E E E E Y E Y Y E E Y Y Y E E E Y E Y E E Y E E E E E E Y Y E Y Y E Y M! $f.$5,.8$R ~ M Y E E E Y Y Y E Y E E Y E Y Y Y Y Y E Y Y E K ~#~+~1~+~#~ ~ K Y E E Y E Y Y Y Y E E Y Y Y Y Y Y E E Y Y E E I g ~!  ~ { I E Y Y Y E Y Y E Y E E Y Y Y Y Y Y Y Y Y Y E Y E Y Y Y Y Y Y E Y Y Y E Y E Y Y Y E E E Y Y E Y Y E Y E E E Y Y Y Y Y E E d! & 3~=O3~& !  P E Y Y E Y E Y E Y Y E E E E Y E E E Y Y Y E Y Y Y E E E Y E E Y Y E Y E Y E E Y Y E E E E Y E Y Y Y Y E E G ~!~$f&t$f!~ ~ [ E E Y Y E E Y Y E E Y E Y E Y Y E Y Y Y Y E N! %]1p:$1p%I!  b E E Y Y Y E E E E Y E Y Y E Y Y E E E Y E Y E Y [ L c ` G E E E E Y Y E E E E Y E Y E E Y E E Y Y E Y Y Y Y Y Y E Y Y E E E E Y E Y E Y E Y E Y E Y Y Y E Y Y E E E Y Y Y Y Y Y E E L! $ - 3~- $  ~ L E E Y Y Y E E E Y Y E Y E E E Y Y Y Y Y Y Y E Y E E Y Y E E E Y Y Y E Y E Y Y E Y Y Y Y Y Y E E Y E E Y E Y J l! !" ~ ~ ^ Y E Y Y Y E E E Y E Y Y E Y E E E E E Y E E Y _ ~#~+~1p+~#~ ~ _ E Y Y E Y E E E E Y Y E E E E E E Y Y E E Y Y Y Y Y E Y E Y Y E E E Y E E Y E Y Y E E E E E E E E E E Y E Y E E E E E E Y E E E Y E Y E E E Y Y Y E E Y E E Y E Y Y Y E E E E E Y Y G }!\$ & $ !p } [ Y E E Y E Y E Y E E Y Y Y Y E Y Y Y E E E Y E E E Y Y Y E Y Y E E Y E Y E Y Y E E Y Y Y Y E Y E E E E Y Y Y E G M P M G E E Y Y E E Y Y E E Y Y E Y E Y E E Y E E E E Y [ y!>#~%]#~!R e G Y Y E E E Y Y Y Y E Y E E Y E E Y Y Y E Y E Y E E Y E E Y Y Y Y Y E E Y Y Y Y E Y E Y Y E Y Y E E Y E E E E E E Y E E Y Y Y Y E Y E Y E Y E Y E Y E E E Y E E Y Y Y E E E E E E Y Y Y J i! ! !  } ^ Y Y Y E E E Y Y Y E E Y E Y Y Y E E E E E E E Y E Y Y E E Y Y Y E E E Y E Y E E Y E E E E E E Y Y E Y Y E Y E Y Y E E Y E E E Y E E E Y Y Y E Y E E Y E Y Y Y Y Y E Y Y E E ] e ~!  ~ y I E Y E E Y E Y Y Y Y E E Y Y Y Y Y Y E E Y Y E E E E E Y E Y E E Y Y Y E Y Y E Y E E Y Y Y Y Y Y Y Y Y Y E Y E Y Y Y Y Y Y E Y Y Y E Y E Y Y Y E E E Y Y E Y Y E Y E E E Y Y Y Y Y E E Y E [ ` P L G E E E Y Y E Y E Y E Y Y E E E E Y E E E Y Y Y E Y Y Y E E E Y E E Y Y E Y E Y E E Y Y E E E E Y E Y Y Y Y E E E Y Y Y Y Y Y Y Y E E Y Y E E Y Y E E Y E Y E Y Y E Y Y Y Y E E E [ K N K G Y Y E E Y Y Y E E E E Y E Y Y E Y Y E E E Y E Y E Y Y E Y Y E E E E E Y Y E E E E Y E Y E E Y E E Y Y E Y Y Y Y Y Y E Y Y E E E E Y E Y E Y E Y E Y E Y Y Y E Y Y E E E Y Y Y Y Y Y E E E Y Y E Y E E E E E E Y Y Y E E E Y Y E Y E E E Y Y Y Y Y Y Y E Y E E Y Y E E E Y Y Y E Y E Y Y E Y Y Y Y Y Y E E Y E E Y E Y E E Y Y E Y Y Y E Y Y Y E E E Y E Y Y E Y E E E E E Y E E Y Y E Y Y E Y E Y Y E Y Y E Y E E E E Y Y E E E E E E Y Y E E Y Y Y Y Y E Y E Y Y E E E Y E E Y E Y Y E E E E E E E E E E Y E Y E E E E E E Y E E E Y E Y E E E Y Y Y E E Y E E Y E Y Y Y E E E E E Y Y E Y E E Y Y Y Y Y Y E E Y E Y E Y E E Y Y Y Y E Y Y Y E E E Y E E E Y Y Y E Y Y E E Y E Y E Y Y E E Y Y Y Y E Y E E E E Y Y Y E E E E E E E E Y Y E E Y Y E E Y Y E Y E Y E E Y E E E E Y Y Y E Y Y Y Y E E Y Y E E E Y Y Y Y E Y E E Y E E Y Y Y E Y E Y E E Y E E Y Y Y Y Y E E Y Y Y Y E Y E Y Y E Y Y E E Y E E E E E E Y E E Y Y Y Y E Y E Y E Y E Y E Y E E E Y E E Y Y Y E E E E E E Y Y Y E E Y E Y Y Y Y Y Y E E E Y Y Y E E Y E Y Y Y E E E E E E E Y E Y Y E E Y Y Y E E E Y E Y E E Y E E E E E E Y Y E Y Y E Y E Y Y E E Y E E E Y E E E Y Y Y E Y E E Y E Y Y Y Y Y E Y Y E E Y E E Y E Y E E Y E E Y E Y Y Y Y E E Y Y Y Y Y Y E E Y Y E E E E E Y E Y E E Y Y Y E Y Y E Y E E Y Y Y Y Y Y Y Y Y Y E Y E Y Y Y Y Y Y E Y Y Y E Y E Y Y Y E E E Y Y E Y Y E Y E E E Y Y Y Y Y E E Y E Y Y E E E E E E Y Y E Y E Y E Y Y E E E E Y E E E Y Y Y E Y Y Y E E E Y E E Y Y E Y E Y E E Y Y E E E E Y E Y Y Y Y E E E Y Y Y Y Y Y Y Y E E Y Y E E Y Y E E Y E Y E Y Y E Y Y Y Y E E E Y E E E E Y Y E E Y Y Y E E E E Y E Y Y E Y Y E E E Y E Y E Y Y E Y Y E E E E E Y Y E E E E Y E Y E E Y E E Y Y E Y Y Y Y Y Y E Y Y E E E E Y E Y E Y E Y E Y E Y Y Y E Y Y E E E Y Y Y Y Y Y E E E Y Y E Y E E E E E E Y Y Y E E E Y Y E Y E E E Y Y Y Y Y Y Y E Y E E Y Y E E E Y Y Y E Y E Y Y E Y Y Y Y Y Y E E Y E E Y E Y E E Y Y E Y Y Y E Y Y Y E E E Y E Y Y E Y E E E E E Y E E Y Y E Y Y E Y E Y Y E Y Y E Y E E E E Y Y E E E E E E Y Y E E Y Y Y Y Y E Y E Y Y E E E Y E E Y E Y Y E E E E E E E E E E Y E Y E E E E E E Y E E E Y E Y E E E Y Y Y E E Y E E Y E Y Y Y E E E E E Y Y E Y E E Y Y Y Y Y Y E E Y E Y E Y E E Y Y Y Y E Y Y Y E E E Y E E E Y Y Y E Y Y E E Y E Y E Y Y E E Y Y Y Y E Y E E E E Y Y Y E E E E E E E E Y Y E E Y Y E E Y Y E Y E Y E E Y E E E E Y Y Y E Y Y Y Y E E Y Y E E E Y Y Y Y E Y E E Y E E Y Y Y E Y E Y E E Y E E Y Y Y Y Y E E Y Y Y Y E Y E Y Y E Y Y E E Y E E E E E E Y E E Y Y Y Y E Y E Y E Y E Y E Y E E E Y E E Y Y Y E E E E E E Y Y Y E E Y E Y Y Y Y Y Y E E E Y Y Y E E Y E Y Y Y E E E E E E E Y E Y Y E E Y Y Y E E E Y E Y E E Y E E E E E E Y Y E Y Y E Y E Y Y E E Y E E E Y E E E Y Y Y E Y E E Y E Y Y Y Y Y E Y Y E E Y E E Y E Y E E Y E E Y E Y Y Y Y E E Y Y Y Y Y Y E E Y Y E E E E E Y E Y E E Y Y Y E Y Y E Y E E Y Y Y Y Y Y Y Y Y Y E Y E Y Y Y Y Y Y E Y Y Y E Y E Y Y Y E E E Y Y E Y Y E Y E E E Y Y Y Y Y E E Y E Y Y E E E E E E Y Y E Y E Y E Y Y E E E E Y E E E Y Y Y E Y Y Y E E E Y E E Y Y E Y E Y E E Y Y E E E E Y E Y Y Y Y E E E Y Y Y Y Y Y Y Y E E Y Y E E Y Y E E Y E Y E Y Y E Y Y Y Y E E E Y E E E E Y Y E E Y Y Y E E E E Y E Y Y E Y Y E E E Y E Y E Y Y E Y Y E E E E E Y Y E E E E Y E Y E E Y E E Y Y E Y Y Y Y Y Y E Y Y E E E E Y E Y E Y E Y E Y E Y Y Y E Y Y E E E Y Y Y Y Y Y E E E Y Y E Y E E E E E E Y Y Y E E E Y Y E Y E E E Y Y Y Y Y Y Y E Y E E Y Y E E E Y Y Y E Y E Y Y E Y Y Y Y Y Y E E Y E E Y E Y E E Y Y E Y Y Y E Y Y Y E E E Y E Y Y E Y E E E E E Y E E Y Y E Y Y E Y E Y Y E Y Y E Y E E E E Y Y E E E E E E Y Y E E Y Y Y Y Y E Y E Y Y E E E Y E E Y E Y Y E E E E E E E E E E Y E Y E E E E E E Y E E E Y E Y E E E Y Y Y E E Y E E Y E Y Y Y E E E E E Y Y E Y E E Y Y Y Y Y Y E E Y E Y E Y E E Y Y Y Y E Y Y Y E E E Y E E E Y Y Y E Y Y E E Y E Y E Y Y E E Y Y Y Y E Y E E E E Y Y Y E E E E E E E E Y Y E E Y Y E E Y Y E Y E Y E E Y E E E E Y Y Y E Y Y Y Y E E Y Y E E E Y Y Y Y E Y E E Y E E Y Y Y E Y E Y E E Y E E Y Y Y Y Y E E Y Y Y Y E Y E Y Y E Y Y E E Y E E E E E E Y E E Y Y Y Y E Y E Y E Y E Y E Y E E E Y E E Y Y Y E E E E E E Y Y Y E E Y E Y Y Y Y Y Y E E E Y Y Y E E Y E Y Y Y E E E E E E E Y E Y Y E E Y Y Y E E E Y E Y E E Y E E E E E E Y Y E Y Y E Y E Y Y E E Y E E E Y E E E Y Y Y E Y E E Y E Y Y Y Y Y E Y Y E E Y E E Y E Y E E Y E E Y E Y Y Y Y E E Y Y Y Y Y Y E E Y Y E E E E E Y E Y E E Y Y Y E Y Y E Y E E Y Y Y Y Y Y Y Y Y Y E Y E Y Y Y Y Y Y E Y Y Y E Y E Y Y Y E E E Y Y E Y Y E Y E E E Y Y Y Y Y E E Y E Y Y E E E E E E Y Y E Y E Y E Y Y E E E E Y E E E Y Y Y E Y Y Y E E E Y E E Y Y E Y E Y E E Y Y E E E E Y E Y Y Y Y E E E Y Y Y Y Y Y Y Y E E Y Y E E Y Y E E Y E Y E Y Y E Y Y Y Y E E E Y E E E E Y Y E E Y Y Y E E E E Y E Y Y E Y Y E E E Y E Y E Y Y E Y Y E E E E E Y Y E E E E Y E Y E E Y E E Y Y E Y Y Y Y Y Y E Y Y E E E E Y E Y E Y E Y E Y E Y Y Y E Y Y E E E Y Y Y Y Y Y E E E Y Y E Y E E E E E E Y Y Y E E E Y Y E Y E E E Y Y Y Y Y Y Y E Y E E Y Y E E E Y Y Y E Y E Y Y E Y Y Y Y Y Y E E Y E E Y E Y E E Y Y E Y Y Y E Y Y Y E E E Y E Y Y E Y E E E E E Y E E Y Y E Y Y E Y E Y Y E Y Y E Y E E E E Y Y E E E E E E Y Y E E Y Y Y Y Y E Y E Y Y E E E Y E E Y E Y Y E E E E E E E E E E Y E Y E E E E E E Y E E E Y E Y E E E Y Y Y E E Y E E Y E Y Y Y E E E E E Y Y E Y E E Y Y Y Y Y Y E E Y E Y E Y E E Y Y Y Y E Y Y Y E E E Y E E E Y Y Y E Y Y E E Y E Y E Y Y E E Y Y Y Y E Y E E E E Y Y Y E E E E E E E E Y Y E E Y Y E E Y Y E Y E Y E E Y E E E E Y Y Y E Y Y Y Y E E Y Y E E E Y Y Y Y E Y E E Y E E Y Y Y E Y E Y E E Y E E Y Y Y Y Y E E Y Y Y Y E Y E Y Y E Y Y E E Y E E E E E E Y E E Y Y Y Y E Y E Y E Y E Y E Y E E E Y E E Y Y Y E E E E E E Y Y Y E E Y E Y Y Y Y Y Y E E E Y Y Y E E Y E Y Y Y E E E E E E E Y E Y Y E E Y Y Y E E E Y E Y E E Y E E E E E E Y Y E Y Y E Y E Y Y E E Y E E E Y E E E Y Y Y E Y E E Y E Y Y Y Y Y E Y Y E E Y E E Y E Y E E Y E E Y E Y Y Y Y E E Y Y Y Y Y Y E E Y Y E E E E E Y E Y E E Y Y Y E Y Y E Y E E Y Y Y Y Y Y Y Y Y Y E Y E Y Y Y Y Y Y E Y Y Y E Y E Y Y Y E E E Y Y E Y Y E Y E E E Y Y Y Y Y E E Y E Y Y E E E E E E Y Y E Y E Y E Y Y E E E E Y E E E Y Y Y E Y Y Y E E E Y E E Y Y E Y E Y E E Y Y E E E E Y E Y Y Y Y E E E Y Y Y Y Y Y Y Y E E Y Y E E Y Y E E Y E Y E Y Y E Y Y Y Y E E E Y E E E E Y Y E E Y Y Y E E E E Y E Y Y E Y Y E E E Y E Y E Y Y E Y Y E E E E E Y Y E E E E Y E Y E E Y E E Y Y E Y Y Y Y Y Y E Y Y E E E E Y E Y E Y E Y E Y E Y Y Y E Y Y E E E Y Y Y Y Y Y E E E Y Y E Y E E E E E E Y Y Y E E E Y Y E Y E E E Y Y Y Y Y Y Y E Y E E Y Y E E E Y Y Y E Y E Y Y E Y Y Y Y Y Y E E Y E E Y E Y E E Y Y E Y Y Y E Y Y Y E E E Y E Y Y E Y E E E E E Y E E Y Y E Y Y E Y E Y Y E Y Y E Y E E E E Y Y E E E E E E Y Y E E Y Y Y Y Y E Y E Y Y E E E Y E E Y E Y Y E E E E E E E E E E Y E Y E E E E E E Y E E E Y E Y E E E Y Y Y E E Y E E Y E Y Y Y E E E E E Y Y E Y E E Y Y Y Y Y Y E E Y E Y E Y E E Y Y Y Y E Y Y Y E E E Y E E E Y Y Y E Y Y E E Y E Y E Y Y E E Y Y Y Y E Y E E E E Y Y Y E E E E E E E E Y Y E E Y Y E E Y Y E Y E Y E E Y E E E E Y Y Y E Y Y Y Y E E Y Y E E E Y Y Y Y E Y E E Y E E Y Y Y E Y E Y E E Y E E Y Y Y Y Y E E Y Y Y Y E Y E Y Y E Y Y E E Y E E E E E E Y E E Y Y Y Y E Y E Y E Y E Y E Y E E E Y E E Y Y Y E E E E E E Y Y Y E E Y E Y Y Y Y Y Y E E E Y Y Y E E Y E Y Y Y E E E E E E E Y E Y Y E E Y Y Y E E E Y E Y E E Y E E E E E E Y Y E Y Y E Y E Y Y E E Y E E E Y E E E Y Y Y E Y E E Y E Y Y Y Y Y E Y Y E E Y E E Y E Y E E Y E E Y E Y Y Y Y E E Y Y Y Y Y Y E E Y Y E E E E E Y E Y E E Y Y Y E Y Y E Y E E Y Y Y Y Y Y Y Y Y Y E Y E Y Y Y Y Y Y E Y Y Y E Y E Y Y Y E E E Y Y E Y Y E Y E E E Y Y Y Y Y E E Y E Y Y E E E E E E Y Y E Y E Y E Y Y E E E E Y E E E Y Y Y E Y Y Y E E E Y E E Y Y E Y E Y E E Y Y E E E E Y E Y Y Y Y E E E Y Y Y Y Y Y Y Y E E Y Y E E Y Y E E Y E Y E Y Y E Y Y Y Y E E E Y E E E E Y Y E E Y Y Y E E E E Y E Y Y E Y Y E E E Y E Y E Y Y E Y Y E E E E E Y Y E E E E Y E Y E E Y E E Y Y E Y Y Y Y Y Y E Y Y E E E E Y E Y E Y E Y E Y E Y Y Y E Y Y E E E Y Y Y Y Y Y E E E Y Y E Y E E E E E E Y Y Y E E E Y Y E Y E E E Y Y Y Y Y Y Y E Y E E Y Y E E E Y Y Y E Y E Y Y E Y Y Y Y Y Y E E Y E E Y E Y E E Y Y E Y Y Y E Y Y Y E E E Y E Y Y E Y E E E E E Y E E Y Y E Y Y E Y E Y Y E Y Y E Y E E E E Y Y E E E E E E Y Y E E Y Y Y Y Y E Y E Y Y E E E Y E E Y E Y Y E E E E E E E E E E Y E Y E E E E E E Y E E E Y E Y E E E Y Y Y E E Y E E Y E Y Y Y E E E E E Y Y E Y E E Y Y Y Y Y Y E E Y E Y E Y E E Y Y Y Y E Y Y Y E E E Y E E E Y Y Y E Y Y E E Y E Y E Y Y E E Y Y Y Y E Y E E E E Y Y Y E E E E E E E E Y Y E E Y Y E E Y Y E Y E Y E E Y E E E E Y Y Y E Y Y Y Y E E Y Y E E E Y Y Y Y E Y E E Y E E Y Y Y E Y E Y E E Y E E Y Y Y Y Y E E Y Y Y Y E Y E Y Y E Y Y E E Y E E E E E E Y E E Y Y Y Y E Y E Y E Y E Y E Y E E E Y E E Y Y Y E E E E E E Y Y Y E E Y E Y Y Y Y Y Y E E E Y Y Y E E Y E Y Y Y E E E E E E E Y E Y Y E E Y Y Y E E E Y E Y E E Y E E E E E E Y Y E Y Y E Y E Y Y E E Y E E E Y E E E Y Y Y E Y E E Y E Y Y Y Y Y E Y Y E E Y E E Y E Y E E Y E E Y E Y Y Y Y E E Y Y Y Y Y Y E E Y Y E E E E E Y E Y E E Y Y Y E Y Y E Y E E Y Y Y Y Y Y Y Y Y Y E Y E Y Y Y Y Y Y E Y Y Y E Y E Y Y Y E E E Y Y E Y Y E Y E E E Y Y Y Y Y E E Y E Y Y E E E E E E Y Y E Y E Y E Y Y E E E E Y E E E Y Y Y E Y Y Y E E E Y E E Y Y E Y E Y E E Y Y E E E E Y E Y Y Y Y E E E Y Y Y Y Y Y Y Y E E Y Y E E Y Y E E Y E Y E Y Y E Y Y Y Y E E E Y E E E E Y Y E E Y Y Y E E E E Y E Y Y E Y Y E E E Y E Y E Y Y E Y Y E E E E E Y Y E E E E Y E Y E E Y E E Y Y E Y Y Y Y Y Y E Y Y E E E E Y E Y E Y E Y E Y E Y Y Y E Y Y E E E Y Y Y Y Y Y E E E Y Y E Y E E E E E E Y Y Y E E E Y Y E Y E E E Y Y Y Y Y Y Y E Y E E Y Y E E E Y Y Y E Y E Y Y E Y Y Y Y Y Y E E Y E E Y E Y E E Y Y E Y Y Y E Y Y Y E E E Y E Y Y E Y E E E E E Y E E Y Y E Y Y E Y E Y Y E Y Y E Y E E E E Y Y E E E E E E Y Y E E Y Y Y Y Y E Y E Y Y E E E Y E E Y E Y Y E E E E E E E E E E Y E Y E E E E E E Y E E E Y E Y E E E Y Y Y E E Y E E Y E Y Y Y E E E E E Y Y E Y E E Y Y Y Y Y Y E E Y E Y E Y E E Y Y Y Y E Y Y Y E E E Y E E E Y Y Y E Y Y E E Y E Y E Y Y E E Y Y Y Y E Y E E E E Y Y Y E E E E E E E E Y Y E E Y Y E E Y Y E Y E Y E E Y E E E E Y Y Y E Y Y Y Y E E Y Y E E E Y Y Y Y E Y E E Y E E Y Y Y E Y E Y E E Y E E Y Y Y Y Y E E Y Y Y Y E Y E Y Y E Y Y E E Y E E E E E E Y E E Y Y Y Y E Y E Y E Y E Y E Y E E E Y E E Y Y Y E E E E E E Y Y Y E E Y E Y Y Y Y Y Y E E E Y Y Y E E Y E Y Y Y E E E E E E E Y E Y Y E E Y Y Y E E E Y E Y E E Y E E E E E E Y Y E Y Y E Y E Y Y E E Y E E E Y E E E Y Y Y E Y E E Y E Y Y Y Y Y E Y Y E E Y E E Y E Y E E Y E E Y E Y Y Y Y E E Y Y Y Y Y Y E E Y Y E E E E E Y E Y E E Y Y Y E Y Y E Y E E Y Y Y Y Y Y Y Y Y Y E Y E Y Y Y Y Y Y E Y Y Y E Y E Y Y Y E E E Y Y E Y Y E Y E E E Y Y Y Y Y E E Y E Y Y E E E E E E Y Y E Y E Y E Y Y E E E E Y E E E Y Y Y E Y Y Y E E E Y E E Y Y E Y E Y E E Y Y E E E E Y E Y Y Y Y E E E Y Y Y Y Y Y Y Y E E Y Y E E Y Y E E Y E Y E Y Y E Y Y Y Y E E E Y E E E E Y Y E E Y Y Y E E E E Y E Y Y E Y Y E E E Y E Y E Y Y E Y Y E E E E E Y Y E E E E Y E Y E E Y E E Y Y E Y Y Y Y Y Y E Y Y E E E E Y E Y E Y E Y E Y E Y Y Y E Y Y E E E Y Y Y Y Y Y E E E Y Y E Y E E E E E E Y Y Y E E E Y Y E Y E E E Y Y Y Y Y Y Y E Y E E Y Y E E E Y Y Y E Y E Y Y E Y Y Y Y Y Y E E Y E E Y E Y E E Y Y E Y Y Y E Y Y Y E E E Y E Y Y E Y E E E E E Y E E Y Y E Y Y E Y E Y Y E Y Y E Y E E E E Y Y E E E E E E Y Y E E Y Y Y Y Y E Y E Y Y E E E Y E E Y E Y Y E E E E E E E E E E Y E Y E E E E E E Y E E E Y E Y E E E Y Y Y E E Y E E Y E Y Y Y E E E E E Y Y E Y E E Y Y Y Y Y Y E E Y E Y E Y E E Y Y Y Y E Y Y Y E E E Y E E E Y Y Y E Y Y E E Y E Y E Y Y E E Y Y Y Y E Y E E E E Y Y Y E E E E E E E E Y Y E E Y Y E E Y Y E Y E Y E E Y E E E E Y Y Y E Y Y Y Y E E Y Y E E E Y Y Y Y E Y E E Y E E Y Y Y E Y E Y E E Y E E Y Y Y Y Y E E Y Y Y Y E Y E Y Y E Y Y E E Y E E E E E E Y E E Y Y Y Y E Y E Y E Y E Y E Y E E E Y E E Y Y Y E E E E E E Y Y Y E E Y E Y Y Y Y Y Y E E E Y Y Y E E Y E Y Y Y E E E E E E E Y E Y Y E E Y Y Y E E E Y E Y E E Y E E E E E E Y Y E Y Y E Y E Y Y E E Y E E E Y E E E Y Y Y E Y E E Y E Y Y Y Y Y E Y Y E E Y E E Y E Y E E Y E E Y E Y Y Y Y E E Y Y Y Y Y Y E E Y Y E E E E E Y E Y E E Y Y Y E Y Y E Y E E Y Y Y Y Y Y Y Y Y Y E Y E Y Y Y Y Y Y E Y Y Y E Y E Y Y Y E E E Y Y E Y Y E Y E E E Y Y Y Y Y E E Y E Y Y E E E E E E Y Y E Y E Y E Y Y E E E E Y E E E Y Y Y E Y Y Y E E E Y E E Y Y E Y E Y E E Y Y E E E E Y E Y Y Y Y E E E Y Y Y Y Y Y Y Y E E Y Y E E Y Y E E Y E Y E Y Y E Y Y Y Y E E E Y E E E E Y Y E E Y Y Y E E E E Y E Y Y E Y Y E E E Y E Y E Y Y E Y Y E E E E E Y Y E E E E Y E Y E E Y E E Y Y E Y Y Y Y Y Y E Y Y E E E E Y E Y E Y E Y E Y E Y Y Y E Y Y E E E Y Y Y Y Y Y E E E Y Y E Y E E E E E E Y Y Y E E E Y Y E Y E E E Y Y Y Y Y Y Y E Y E E Y Y E E E Y Y Y E Y EPPNPPPPPPNNPNNPNPNNPPNPPPNPPPNNNPNPPNPNNNNNPNNPPNPPNPNPPNPPNPNNNNPPNNNNNNPPNNPPPPPNPNPPNNNPNNPNPPNNNNNNNNNNPNPNNNNNNPNNNPNPNNNPPPNNPNNPNPPPNNNNNPPNPNNPPPPPPNNPNPNPNNPPPPNPPPNNNPNNNPPPNPPNNPNPNPPNNPPPPNPNNNNPPPNNNNNNNNPPNNPPNNPPNPNPNNPNNNNPPPNPPPPNNPPNNNPPPPNPNNPNNPPPNPNPNNPNNPPPPPNNPPPPNPNPPNPPNNPNNNNNNPNNPPPPNPNPNPNPNPNNNPNNPPPNNNNNNPPPNNPNPPPPPPNNNPPPNNPNPPPNNNNNNNPNPPNNPPPNNNPNPNNPNNNNNNPPNPPNPNPPNNPNNNPNNNPPPNPNNPNPPPPPNPPNNPNNPNPNNPNNPNPPPPNNPPPPPPNNPPNNNNNPNPNNPPPNPPNPNNPPPPPPPPPPNPNPPPPPPNPPPNPNPPPNNNPPNPPNPNNNPPPPPNNPNPPNNNNNNPPNPNPNPPNNNNPNNNPPPNPPPNNNPNNPPNPNPNNPPNNNNPNPPPPNNNPPPPPPPPNNPPNNPPNNPNPNPPNPPPPNNNPNNNNPPNNPPPNNNNPNPPNPPNNNPNPNPPNPPNNNNNPPNNNNPNPNNPNNPPNPPPPPPNPPNNNNPNPNPNPNPNPPPNPPNNNPPPPPPNNNPPNPNNNNNNPPPNNNPPNPNNNPPPPPPPNPNNPPNNNPPPNPNPPNPPPPPPNNPNNPNPNNPPNPPPNPPPNNNPNPPNPNNNNNPNNPPNPPNPNPPNPPNPNNNNPPNNNNNNPPNNPPPPPNPNPPNNNPNNPNPPNNNNNNNNNNPNPNNNNNNPNNNPNPNNNPPPNNPNNPNPPPNNNNNPPNPNNPPPPPPNNPNPNPNNPPPPNPPPNNNPNNNPPPNPPNNPNPNPPNNPPPPNPNNNNPPPNNNNNNNNPPNNPPNNPPNPNPNNPNNNNPPPNPPPPNNPPNNNPPPPNPNNPNNPPPNPNPNNPNNPPPPPNNPPPPNPNPPNPPNNPNNNNNNPNNPPPPNPNPNPNPNPNNNPNNPPPNNNNNNPPPNNPNPPPPPPNNNPPPNNPNPPPNNNNNNNPNPPNNPPPNNNPNPNNPNNNNNNPPNPPNPNPPNNPNNNPNNNPPPNPNNPNPPPPPNPPNNPNNPNPNNPNNPNPPPPNNPPPPPPNNPPNNNNNPNPNNPPPNPPNPNNPPPPPPPPPPNPNPPPPPPNPPPNPNPPPNNNPPNPPNPNNNPPPPPNNPNPPNNNNNNPPNPNPNPPNNNNPNNNPPPNPPPNNNPNNPPNPNPNNPPNNNNPNPPPPNNNPPPPPPPPNNPPNNPPNNPNPNPPNPPPPNNNPNNNNPPNNPPPNNNNPNPPNPPNNNPNPNPPNPPNNNNNPPNNNNPNPNNPNNPPNPPPPPPNPPNNNNPNPNPNPNPNPPPNPPNNNPPPPPPNNNPPNPNNNNNNPPPNNNPPNPNNNPPPPPPPNPNNPPNNNPPPNPNPPNPPPPPPNNPNNPNPNNPPNPPPNPPPNNNPNPPNPNNNNNPNNPPNPPNPNPPNPPNPNNNNPPNNNNNNPPNNPPPPPNPNPPNNNPNNPNPPNNNNNNNNNNPNPNNNNNNPNNNPNPNNNPPPNNPNNPNPPPNNNNNPPNPNNPPPPPPNNPNPNPNNPPPPNPPPNNNPNNNPPPNPPNNPNPNPPNNPPPPNPNNNNPPPNNNNNNNNPPNNPPNNPPNPNPNNPNNNNPPPNPPPPNNPPNNNPPPPNPNNPNNPPPNPNPNNPNNPPPPPNNPPPPNPNPPNPPNNPNNNNNNPNNPPPPNPNPNPNPNPNNNPNNPPPNNNNNNPPPNNPNPPPPPPNNNPPPNNPNPPPNNNNNNNPNPPNNPPPNNNPNPNNPNNNNNNPPNPPNPNPPNNPNNNPNNNPPPNPNNPNPPPPPNPPNNPNNPNPNNPNNPNPPPPNNPPPPPPNNPPNNNNNPNPNNPPPNPPNPNNPPPPPPPPPPNPNPPPPPPNPPPNPNPPPNNNPPNPPNPNNNPPPPPNNPNPPNNNNNNPPNPNPNPPNNNNPNNNPPPNPPPNNNPNNPPNPNPNNPPNNNNPNPPPPNNNPPPPPPPPNNPPNNPPNNPNPNPPNPPPPNNNPNNNNPPNNPPPNNNNPNPPNPPNNNPNPNPPNPPNNNNNPPNNNNPNPNNPNNPPNPPPPPPNPPNNNNPNPNPNPNPNPPPNPPNNNPPPPPPNNNPPNPNNNNNNPPPNNNPPNPNNNPPPPPPPNPNNPPNNNPPPNPNPPNPPPPPPNNPNNPNPNNPPNPPPNPPPNNNPNPPNPNNNNNPNNPPNPPNPNPPNPPNPNNNNPPNNNNNNPPNNPPPPPNPNPPNNNPNNPNPPNNNNNNNNNNPNPNNNNNNPNNNPNPNNNPPPNNPNNPNPPPNNNNNPPNPNNPPPPPPNNPNPNPNNPPPPNPPPNNNPNNNPPPNPPNNPNPNPPNNPPPPNPNNNNPPPNNNNNNNNPPNNPPNNPPNPNPNNPNNNNPPPNPPPPNNPPNNNPPPPNPNNPNNPPPNPNPNNPNNPPPPPNNPPPPNPNPPNPPNNPNNNNNNPNNPPPPNPNPNPNPNPNNNPNNPPPNNNNNNPPPNNPNPPPPPPNNNPPPNNPNPPPNNNNNNNPNPPNNPPPNNNPNPNNPNNNNNNPPNPPNPNPPNNPNNNPNNNPPPNPNNPNPPPPPNPPNNPNNPNPNNPNNPNPPPPNNPPPPPPNNPPNNNNNPNPNNPPPNPPNPNNPPPPPPPPPPNPNPPPPPPNPPPNPNPPPNNNPPNPPNPNNNPPPPPNNPNPPNNNNNNPPNPNPNPPNNNNPNNNPPPNPPPNNNPNNPPNPNPNNPPNNNNPNPPPPNNNPPPPPPPPNNPPNNPPNNPNPNPPNPPPPNNNPNNNNPPNNPPPNNNNPNPPNPPNNNPNPNPPNPPNNNNNPPNNNNPNPNNPNNPPNPPPPPPNPPNNNNPNPNPNPNPNPPPNPPNNNPPPPPPNNNPPNPNNNNNNPPPNNNPPNPNNNPPPPPPPNPNNPPNNNPPPNPNPPNPPPPPPNNPNNPNPNNPPNPPPNPPPNNNPNPPNPNNNNNPNNPPNPPNPNPPNPPNPNNNNPPNNNNNNPPNNPPPPPNPNPPNNNPNNPNPPNNNNNNNNNNPNPNNNNNNPNNNPNPNNNPPPNNPNNPNPPPNNNNNPPNPNNPPPPPPNNPNPNPNNPPPPNPPPNNNPNNNPPPNPPNNPNPNPPNNPPPPNPNNNNPPPNNNNNNNNPPNNPPNNPPNPNPNNPNNNNPPPNPPPPNNPPNNNPPPPNPNNPNNPPPNPNPNNPNNPPPPPNNPPPPNPNPPNPPNNPNNNNNNPNNPPPPNPNPNPNPNPNNNPNNPPPNNNNNNPPPNNPNPPPPPPNNNPPPNNPNPPPNNNNNNNPNPPNNPPPNNNPNPNNPNNNNNNPPNPPNPNPPNNPNNNPNNNPPPNPNNPNPPPPPNPPNNPNNPNPNNPNNPNPPPPNNPPPPPPNNPPNNNNNPNPNNPPPNPPNPNNPPPPPPPPPPNPNPPPPPPNPPPNPNPPPNNNPPNPPNPNNNPPPPPNNPNPPNNNNNNPPNPNPNPPNNNNPNNNPPPNPPPNNNPNNPPNPNPNNPPNNNNPNPPPPNNNPPPPPPPPNNPPNNPPNNPNPNPPNPPPPNNNPNNNNPPNNPPPNNNNPNPPNPPNNNPNPNPPNPPNNNNNPPNNNNPNPNNPNNPPNPPPPPPNPPNNNNPNPNPNPNPNPPPNPPNNNPPPPPPNNNPPNPNNNNNNPPPNNNPPNPNNNPPPPPPPNPNNPPNNNPPPNPNPPNPPPPPPNNPNNPNPNNPPNPPPNPPPNNNPNPPNPNNNNNPNNPPNPPNPNPPNPPNPNNNNPPNNNNNNPPNNPPPPPNPNPPNNNPNNPNPPNNNNNNNNNNPNPNNNNNNPNNNPNPNNNPPPNNPNNPNPPPNNNNNPPNPNNPPPPPPNNPNPNPNNPPPPNPPPNNNPNNNPPPNPPNNPNPNPPNNPPPPNPNNNNPPPNNNNNNNNPPNNPPNNPPNPNPNNPNNNNPPPNPPPPNNPPNNNPPPPNPNNPNNPPPNPNPNNPNNPPPPPNNPPPPNPNPPNPPNNPNNNNNNPNNPPPPNPNPNPNPNPNNNPNNPPPNNNNNNPPPNNPNPPPPPPNNNPPPNNPNPPPNNNNNNNPNPPNNPPPNNNPNPNNPNNNNNNPPNPPNPNPPNNPNNNPNNNPPPNPNNPNPPPPPNPPNNPNNPNPNNPNNPNPPPPNNPPPPPPNNPPNNNNNPNPNNPPPNPPNPNNPPPPPPPPPPNPNPPPPPPNPPPNPNPPPNNNPPNPPNPNNNPPPPPNNPNPPNNNNNNPPNPNPNPPNNNNPNNNPPPNPPPNNNPNNPPNPNPNNPPNNNNPNPPPPNNNPPPPPPPPNNPPNNPPNNPNPNPPNPPPPNNNPNNNNPPNNPPPNNNNPNPPNPPNNNPNPNPPNPPNNNNNPPNNNNPNPNNPNNPPNPPPPPPNPPNNNNPNPNPNPNPNPPPNPPNNNPPPPPPNNNPPNPNNNNNNPPPNNNPPNPNNNPPPPPPPNPNNPPNNNPPPNPNPPNPPPPPPNNPNNPNPNNPPNPPPNPPPNNNPNPPNPNNNNNPNNPPNPPNPNPPNPPNPNNNNPPNNNNNNPPNNPPPPPNPNPPNNNPNNPNPPNNNNNNNNNNPNPNNNNNNPNNNPNPNNNPPPNNPNNPNPPPNNNNNPPNPNNPPPPPPNNPNPNPNNPPPPNPPPNNNPNNNPPPNPPNNPNPNPPNNPPPPNPNNNNPPPNNNNNNNNPPNNPPNNPPNPNPNNPNNNNPPPNPPPPNNPPNNNPPPPNPNNPNNPPPNPNPNNPNNPPPPPNNPPPPNPNPPNPPNNPNNNNNNPNNPPPPNPNPNPNPNPNNNPNNPPPNNNNNNPPPNNPNPPPPPPNNNPPPNNPNPPPNNNNNNNPNPPNNPPPNNNPNPNNPNNNNNNPPNPPNPNPPNNPNNNPNNNPPPNPNNPNPPPPPNPPNNPNNPNPNNPNNPNPPPPNNPPPPPPNNPPNNNNNPNPNNPPPNPPNPNNPPPPPPPPPPNPNPPPPPPNPPPNPNPPPNNNPPNPPNPNNNPPPPPNNPNPPNNNNNNPPNPNPNPPNNNNPNNNPPPNPPPNNNPNNPPNPNPNNPPNNNNPNPPPPNNNPPPPPPPPNNPPNNPPNNPNPNPPNPPPPNNNPNNNNPPNNPPPNNNNPNPPNPPNNNPNPNPPNPPNNNNNPPNNNNPNPNNPNNPPNPPPPPPNPPNNNNPNPNPNPNPNPPPNPPNNNPPPPPPNNNPPNPNNNNNNPPPNNNPPNPNNNPPPPPPPNPNNPPNNNPPPNPNPPNPPPPPPNNPNNPNPNNPPNPPPNPPPNNNPNPPNPNNNNNPNNPPNPPNPNPPNPPNPNNNNPPNNNNNNPPNNPPPPPNPNPPNNNPNNPNPPNNNNNNNNNNPNPNNNNNNPNNNPNPNNNPPPNNPNNPNPPPNNNNNPPNPNNPPPPPPNNPNPNPNNPPPPNPPPNNNPNNNPPPNPPNNPNPNPPNNPPPPNPNNNNPPPNNNNNNNNPPNNPPNNPPNPNPNNPNNNNPPPNPPPPNNPPNNNPPPPNPNNPNNPPPNPNPNNPNNPPPPPNNPPPPNPNPPNPPNNPNNNNNNPNNPPPPNPNPNPNPNPNNNPNNPPPNNNNNNPPPNNPNPPPPPPNNNPPPNNPNPPPNNNNNNNPNPPNNPPPNNNPNPNNPNNNNNNPPNPPNPNPPNNPNNNPNNNPPPNPNNPNPPPPPNPPNNPNNPNPNNPNNPNPPPPNNPPPPPPNNPPNNNNNPNPNNPPPNPPNPNNPPPPPPPPPPNPNPPPPPPNPPPNPNPPPNNNPPNPPNPNNNPPPPPNNPNPPNNNNNNPPNPNPNPPNNNNPNNNPPPNPPPNNNPNNPPNPNPNNPPNNNNPNPPPPNNNPPPPPPPPNNPPNNPPNNPNPNPPNPPPPNNNPNNNNPPNNPPPNNNNPNPPNPPNNNPNPNPPNPPNNNNNPPNNNNPNPNNPNNPPNPPPPPPNPPNNNNPNPNPNPNPNPPPNPPNNNPPPPPPNNNPPNPNNNNNNPPPNNNPPNPNNNPPPPPPPNPNNPPNNNPPPNPNPPNPPPPPPNNPNNPNPNNPPNPPPNPPPNNNPNPPNPNNNNNPNNPPNPPNPNPPNPPNPNNNNPPNNNNNNPPNNPPPPPNPNPPNNNPNNPNPPNNNNNNNNNNPNPNNNNNNPNNNPNPNNNPPPNNPNNPNPPPNNNNNPPNPNNPPPPPPNNPNPNPNNPPPPNPPPNNNPNNNPPPNPPNNPNPNPPNNPPPPNPNNNNPPPNNNNNNNNPPNNPPNNPPNPNPNNPNNNNPPPNPPPPNNPPNNNPPPPNPNNPNNPPPNPNPNNPNNPPPPPNNPPPPNPNPPNPPNNPNNNNNNPNNPPPPNPNPNPNPNPNNNPNNPPPNNNNNNPPPNNPNPPPPPPNNNPPPNNPNPPPNNNNNNNPNPPNNPPPNNNPNPNNPNNNNNNPPNPPNPNPPNNPNNNPNNNPPPNPNNPNPPPPPNPPNNPNNPNPNNPNNPNPPPPNNPPPPPPNNPPNNNNNPNPNNPPPNPPNPNNPPPPPPPPPPNPNPPPPPPNPPPNPNPPPNNNPPNPPNPNNNPPPPPNNPNPPNNNNNNPPNPNPNPPNNNNPNNNPPPNPPPNNNPNNPPNPNPNNPPNNNNPNPPPPNNNPPPPPPPPNNPPNNPPNNPNPNPPNPPPPNNNPNNNNPPNNPPPNNNNPNPPNPPNNNPNPNPPNPPNNNNNPPNNNNPNPNNPNNPPNPPPPPPNPPNNNNPNPNPNPNPNPPPNPPNNNPPPPPPNNNPPNPNNNNNNPPPNNNPPNPNNNPPPPPPPNPNNPPNNNPPPNPNPPNPPPPPPNNPNNPNPNNPPNPPPNPPPNNNPNPPNPNNNNNPNNPPNPPNPNPPNPPNPNNNNPPNNNNNNPPNNPPPPPNPNPPNNNPNNPNPPNNNNNNNNNNPNPNNNNNNPNNNPNPNNNPPPNNPNNPNPPPNNNNNPPNPNNPPPPPPNNPNPNPNNPPPPNPPPNNNPNNNPPPNPPNNPNPNPPNNPPPPNPNNNNPPPNNNNNNNNPPNNPPNNPPNPNPNNPNNNNPPPNPPPPNNPPNNNPPPPNPNNPNNPPPNPNPNNPNNPPPPPNNPPPPNPNPPNPPNNPNNNNNNPNNPPPPNPNPNPNPNPNNNPNNPPPNNNNNNPPPNNPNPPPPPPNNNPPPNNPNPPPNNNNNNNPNPPNNPPPNNNPNPNNPNNNNNNPPNPPNPNPPNNPNNNPNNNPPPNPNNPNPPPPPNPPNNPNNPNPNNPNNPNPPPPNNPPPPPPNNPPNNNNNPNPNNPPPNPPNPNNPPPPPPPPPPNPNPPPPPPNPPPNPNPPPNNNPPNPPNPNNNPPPPPNNPNPPNNNNNNPPNPNPNPPNNNNPNNNPPPNPPPNNNPNNPPNPNPNNPPNNNNPNPPPPNNNPPPPPPPPNNPPNNPPNNPNPNPPNPPPPNNNPNNNNPPNNPPPNNNNPNPPNPPNNNPNPNPPNPPNNNNNPPNNNNPNPNNPNNPPNPPPPPPNPPNNNNPNPNPNPNPNPPPNPPNNNPPPPPPNNNPPNPNNNNNNPPPNNNPPNPNNNPPPPPPPNPNNPPNNNPPPNPNPPNPPPPPPNNPNNPNPNNPPNPPPNPPPNNNPNPPNPNNNNNPNNPPNPPNPNPPNPPNPNNNNPPNNNNNNPPNNPPPPPNPNPPNNNPNNPNPPNNNNNNNNNNPNPNNNNNNPNNNPNPNNNPPPNNPNNPNPPPNNNNNPPNPNNPPPPPPNNPNPNPNNPPPPNPPPNNNPNNNPPPNPPNNPNPNPPNNPPPPNPNNNNPPPNNNNNNNNPPNNPPNNPPNPNPNNPNNNNPPPNPPPPNNPPNNNPPPPNPNNPNNPPPNPNPNNPNNPPPPPNNPPPPNPNPPNPPNNPNNNNNNPNNPPPPNPNPNPNPNPNNNPNNPPPNNNNNNPPPNNPNPPPPPPNNNPPPNNPNPPPNNNNNNNPNPPNNPPPNNNPNPNNPNNNNNNPPNPPNPNPPNNPNNNPNNNPPPNPNNPNPPPPPNPPNNPNNPNPNNPNNPNPPPPNNPPPPPPNNPPNNNNNPNPNNPPPNPPNPNNPPPPPPPPPPNPNPPPPPPNPPPNPNPPPNNNPPNPPNPNNNPPPPPNNPNPPNNNNNNPPNPNPNPPNNNNPNNNPPPNPPPNNNPNNPPNPNPNNPPNNNNPNPPPPNNNPPPPPPPPNNPPNNPPNNPNPNPPNPPPPNNNPNNNNPPNNPPPNNNNPNPPNPPNNNPNPNPPNPPNNNNNPPNNNNPNPNNPNNPPNPPPPPPNPPNNNNPNPNPNPNPNPPPNPPNNNPPPPPPNNNPPNPNNNNNNPPPNNNPPNPNNNPPPPPPPNPNNPPNNNPPPNPNPPNPPPPPPNNPNNPNPNNPPNPPPNPPPNNNPNPPNPNNNNNPNNPPNPPNPNPPNPPNPNNNNPPNNNNNNPPNNPPPPPNPNPPNNNPNNPNPPNNNNNNNNNNPNPNNNNNNPNNNPNPNNNPPPNNPNNPNPPPNNNNNPPNPNNPPPPPPNNPNPNPNNPPPPNPPPNNNPNNNPPPNPPNNPNPNPPNNPPPPNPNNNNPPPNNNNNNNNPPNNPPNNPPNPNPNNPNNNNPPPNPPPPNNPPNNNPPPPNPNNPNNPPPNPNPNNPNNPPPPPNNPPPPNPNPPNPPNNPNNNNNNPNNPPPPNPNPNPNPNPNNNPNNPPPNNNNNNPPPNNPNPPPPPPNNNPPPNNPNPPPNNNNNNNPNPPNNPPPNNNPNPNNPNNNNNNPPNPPNPNPPNNPNNNPNNNPPPNPNNPNPPPPPNPPNNPNNPNPNNPNNPNPPPPNNPPPPPPNNPPNNNNNPNPNNPPPNPPNPNNPPPPPPPPPPNPNPPPPPPNPPPNPNPPPNNNPPNPPNPNNNPPPPPNNPNPPNNNNNNPPNPNPNPPNNNNPNNNPPPNPPPNNNPNNPPNPNPNNPPNNNNPNPPPPNNNPPPPPPPPNNPPNNPPNNPNPNPPNPPPPNNNPNNNNPPNNPPPNNNNPNPPNPPNNNPNPNPPNPPNNNNNPPNNNNPNPNNPNNPPNPPPPPPNPPNNNNPNPNPNPNPNPPPNPPNNNPPPPPPNNNPPNPNNNNNNPPPNNNPPNPNNNPPPPPPPNPNNPPNNNPPPNPNPPNPPPPPPNNPNNPNPNNPPNPPPNPPPNNNPNPPNPNNNNNPNNPPNPPNPNPPNPPNPNNNNPPNNNNNNPPNNPPPPPNPNPPNNNPNNPNPPNNNNNNNNNNPNPNNNNNNPNNNPNPNNNPPPNNPNNPNPPPNNNNNPPNPNNPPPPPPNNPNPNPNNPPPPNPPPNNNPNNNPPPNPPNNPNPNPPNNPPPPNPNNNNPPPNNNNNNNNPPNNPPNNPPNPNPNNPNNNNPPPNPPPPNNPPNNNPPPPNPNNPNNPPPNPNPNNPNNPPPPPNNPPPPNPNPPNPPNNPNNNNNNPNNPPPPNPNPNPNPNPNNNPNNPPPNNNNNNPPPNNPNPPPPPPNNNPPPNNPNPPPNNNNNNNPNPPNNPPPNNNPNPNNPNNNNNNPPNPPNPNPPNNPNNNPNNNPPPNPNNPNPPPPPNPPNNPNNPNPNNPNNPNPPPPNNPPPPPPNNPPNNNNNPNPNNPPPNPPNPNNPPPPPPPPPPNPNPPPPPPNPPPNPNPPPNNNPPNPPNPNNNPPPPPNNPNPPNNNNNNPPNPNPNPPNNNNPNNNPPPNPPPNNNPNNPPNPNPNNPPNNNNPNPPPPNNNPPPPPPPPNNPPNNPPNNPNPNPPNPPPPNNNPNNNNPPNNPPPNNNNPNPPNPPNNNPNPNPPNPPNNNNNPPNNNNPNPNNPNNPPNPPPPPPNPPNNNNPNPNPNPNPNPPPNPPNNNPPPPPPNNNPPNPNNNNNNPPPNNNPPNPNNNPPPPPPPNPNNPPNNNPPPNPNPPNPPPPPPNNPNNPNPNNPPNPPPNPPPNNNPNPPNPNNNNNPNNPPNPPNPNPPNPPNPNNNNPPNNNNNNPPNNPPPPPNPNPPNNNPNNPNPPNNNNNNNNNNPNPNNNNNNPNNNPNPNNNPPPNNPNNPNPPPNNNNNPPNPNNPPPPPPNNPNPNPNNPPPPNPPPNNNPNNNPPPNPPNNPNPNPPNNPPPPNPNNNNPPPNNNNNNNNPPNNPPNNPPNPNPNNPNNNNPPPNPPPPNNPPNNNPPPPNPNNPNNPPPNPNPNNPNNPPPPPNNPPPPNPNPPNPPNNPNNNNNNPNNPPPPNPNPNPNPNPNNNPNNPPPNNNNNNPPPNNPNPPPPPPNNNPPPNNPNPPPNNNNNNNPNPPNNPPPNNNPNPNNPNNNNNNPPNPPNPNPPNNPNNNPNNNPPPNPNNPNPPPPPNPPNNPNNPNPNNPNNPNPPPPNNPPPPPPNNPPNNNNNPNPNNPPPNPPNPNNPPPPPPPPPPNPNPPPPPPNPPPNPNPPPNNNPPNPPNPNNNPPPPPNNPNPPNNNNNNPPNPNPNPPNNNNPNNNPPPNPPPNNNPNNPPNPNPNNPPNNNNPNPPPPNNNPPPPPPPPNNPPNNPPNNPNPNPPNPPPPNNNPNNNNPPNNPPPNNNNPNPPNPPNNNPNPNPPNPPNNNNNPPNNNNPNPNNPNNPPNPPPPPPNPPNNNNPNPNPNPNPNPPPNPPNNNPPPPPPNNNPPNPNNNNNNPPPNNNPPNPNNNPPPPPPPNPNNPPNNNPPPNPNPPNPPPPPPNNPNNPNPNNPPNPPPNPPPNNNPNPPNPNNNNNPNNPPNPPNPNPPNPPNPNNNNPPNNNNNNPPNNPPPPPNPNPPNNNPNNPNPPNNNNNNNNNNPNPNNNNNNPNNNPNPNNNPPPNNPNNPNPPPNNNNNPPNPNNPPPPPPNNPNPNPNNPPPPNPPPNNNPNNNPPPNPPNNPNPNPPNNPPPPNPNNNNPPPNNNNNNNNPPNNPPNNPPNPNPNNPNNNNPPPNPPPPNNPPNNNPPPPNPNNPNNPPPNPNPNNPNNPPPPPNNPPPPNPNPPNPPNNPNNNNNNPNNPPPPNPNPNPNPNPNNNPNNPPPNNNNNNPPPNNPNPPPPPPNNNPPPNNPNPPPNNNNNNNPNPPNNPPPNNNPNPNNPNNNNNNPPNPPNPNPPNNPNNNPNNNPPPNPNNPNPPPPPNPPNNPNNPNPNNPNNPNPPPPNNPPPPPPNNPPNNNNNPNPNNPPPNPPNPNNPPPPPPPPPPNPNPPPPPPNPPPNPNPPPNNNPPNPPNPNNNPPPPPNNPNPPNNNNNNPPNPNPNPPNNNNPNNNPPPNPPPNNNPNNPPNPNPNNPPNNNNPNPPPPNNNPPPPPPPPNNPPNNPPNNPNPNPPNPPPPNNNPNNNNPPNNPPPNNNNPNPPNPPNNNPNPNPPNPPNNNNNPPNNNNPNPNNPNNPPNPPPPPPNPPNNNNPNPNPNPNPNPPPNPPNNNPPPPPPNNNPPNPNNNNNNPPPNNNPPNPNNNPPPPPPPNPNNPPNNNPPPNPNPPNPPPPPPNNPNNPNPNNPPNPPPNPPPNNNPNPPNPNNNNNPNNPPNPPNPNPPNPPNPNNNNPPNNNNNNPPNNPPPPPNPNPPNNNPNNPNPPNNNNNNNNNNPNPNNNNNNPNNNPNPNNNPPPNNPNNPNPPPNNNNNPPNPNNPPPPPPNNPNPNPNNPPPPNPPPNNNPNNNPPPNPPNNPNPNPPNNPPPPNPNNNNPPPNNNNNNNNPPNNPPNNPPNPNPNNPNNNNPPPNPPPPNNPPNNNPPPPNPNNPNNPPPNPNPNNPNNPPPPPNNPPPPNPNPPNPPNNPNNNNNNPNNPPPPNPNPNPNPNPNNNPNNPPPNNNNNNPPPNNPNPPPPPPNNNPPPNNPNPPPNNNNNNNPNPPNNPPPNNNPNPNNPNNNNNNPPNPPNPNPPNNPNNNPNNNPPPNPNNPNPPPPPNPPNNPNNPNPNNPNNPNPPPPNNPPPPPPNNPPNNNNNPNPNNPPPNPPNPNNPPPPPPPPPPNPNPPPPPPNPPPNPNPPPNNNPPNPPNPNNNPPPPPNNPNPPNNNNNNPPNPNPNPPNNNNPNNNPPPNPPPNNNPNNPPNPNPNNPPNNNNPNPPPPNNNPPPPPPPPNNPPNNPPNNPNPNPPNPPPPNNNPNNNNPPNNPPPNNNNPNPPNPPNNNPNPNPPNPPNNNNNPPNNNNPNPNNPNNPPNPPPPPPNPPNNNNPNPNPNPNPNPPPNPPNNNPPPPPPNNNPPNPNNNNNNPPPNNNPPNPNNNPPPPPPPNPNNPPNNNPPPNPNPPNPPPPPPNNPNNPNPNNPPNPPPNPPPNNNPNPPNPNNNNNPNNPPNPPNPNPPNPPNPNNNNPPNNNNNNPPNNPPPPPNPNPPNNNPNNPNPPNNNNNNNNNNPNPNNNNNNPNNNPNPNNNPPPNNPNNPNPPPNNNNNPPNPNNPPPPPPNNPNPNPNNPPPPNPPPNNNPNNNPPPNPPNNPNPNPPNNPPPPNPNNNNPPPNNNNNNNNPPNNPPNNPPNPNPNNPNNNNPPPNPPPPNNPPNNNPPPPNPNNPNNPPPNPNPNNPNNPPPPPNNPPPPNPNPPNPPNNPNNNNNNPNNPPPPNPNPNPNPNPNNNPNNPPPNNNNNNPPPNNPNPPPPPPNNNPPPNNPNPPPNNNNNNNPNPPNNPPPNNNPNPNNPNNNNNNPPNPPNPNPPNNPNNNPNNNPPPNPNNPNPPPPPNPPNNPNNPNPNNPNNPNPPPPNNPPPPPPNNPPNNNNNPNPNNPPPNPPNPNNPPPPPPPPPPNPNPPPPPPNPPPNPNPPPNNNPPNPPNPNNNPPPPPNNPNPPNNNNNNPPNPNPNPPNNNNPNNNPPPNPPPNNNPNNPPNPNPNNPPNNNNPNPPPPNNNPPPPPPPPNNPPNNPPNNPNPNPPNPPPPNNNPNNNNPPNNPPPNNNNPNPPNPPNNNPNPNPPNPPNNNNNPPNNNNPNPNNPNNPPNPPPPPPNPPNNNNPNPNPNPNPNPPPNPPNNNPPPPPPNNNPPNPNNNNNNPPPNNNPPNPNNNPPPPPPPNPNNPPNNNPPPNPNPPNPPPPPPNNPNNPNPNNPPNPPPNPPPNNNPNPPNPNNNNNPNNPPNPPNPNPPNPPNPNNNNPPNNNNNNPPNNPPPPPNPNPPNNNPNNPNPPNNNNNNNNNNPNPNNNNNNPNNNPNPNNNPPPNNPNNPNPPPNNNNNPPNPNNPPPPPPNNPNPNPNNPPPPNPPPNNNPNNNPPPNPPNNPNPNPPNNPPPPNPNNNNPPPNNNNNNNNPPNNPPNNPPNPNPNNPNNNNPPPNPPPPNNPPNNNPPPPNPNNPNNPPPNPNPNNPNNPPPPPNNPPPPNPNPPNPPNNPNNNNNNPNNPPPPNPNPNPNPNPNNNPNNPPPNNNNNNPPPNNPNPPPPPPNNNPPPNNPNPPPNNNNNNNPNPPNNPPPNNNPNPNNPNNNNNNPPNPPNPNPPNNPNNNPNNNPPPNPNNPNPPPPPNPPNNPNNPNPNNPNNPNPPPPNNPPPPPPNNPPNNNNNPNPNNPPPNPPNPNNPPPPPPPPPPNPNPPPPPPNPPPNPNPPPNNNPPNPPNPNNNPPPPPNNPNPPNNNNNNPPNPNPNPPNNNNPNNNPPPNPPPNNNPNNPPNPNPNNPPNNNNPNPPPPNNNPPPPPPPPNNPPNNPPNNPNPNPPNPPPPNNNPNNNNPPNNPPPNNNNPNPPNPPNNNPNPNPPNPPNNNNNPPNNNNPNPNNPNNPPNPPPPPPNPPNNNNPNPNPNPNPNPPPNPPNNNPPPPPPNNNPPNPNNNNNNPPPNNNPPNPNNNPPPPPPPNPNNPPNNNPPPNPN