SIMPLE  =                    T                                                  BITPIX  =                   16                                                  NAXIS   =                    2                                                  NAXIS1  =                  160                                                  NAXIS2  =                  128                                                  EXPTIME =                   60                                                  DATE-OBS= '2027-01-06T21:03:15'                                                 END                                                                                                                                                                                                                                                                                                                                                                                                                                                                                                                                                                                                                                                                                                                                                                                                                                                                                                                                                                                                                                                                                                                                                                                                                                                                                                                                                                                                                                                                                                                                                                                                                                                                                                                                                                                                                                                                                                                                                                                                                                                                                                                                                                                                                                                                                                                                                                                                              L J [ S O J P U T S L J O R Q T W V H L M S L A K X M N F L O T K R L P N H N S K M S J Q R I K L P L M Q R O J Q P L I Q \ L L V O V K K P H O U Z Q O L E H N R O Q S P N K L O K N I K Z O M U I I Q N N N S Q [ S S M M P M R U T L W H Z V P U N J J Q M P K V L W H P ` R N K Z N P U F F K O H S I Q O N O J J O U W H Q L O K P K O R W M I Q Q M S V O X K G K O U K N I T P U J I K U K J W X P W Q K O N K F O E O R T V I P R P Q Z W [ M W L M P M Q I L P U J M H J Z ^ S M F P G J R O J N O O N V B G S Q S ^ P W P T H P X Q P S Q P N N O R L L I J Q O O X R K H C T Y O P R O M T R J M P S X M V O X S Q S T Z W T L U S U I C P Q R O G I Z D M F Q R R K O H N N K T O S U P W K U [ L P M X U O N O U S O S K R T B M P M P U T Q J S O Z M J K Q I N R F O R G E J P T Q C N R O O R Q E Q S S B I R S R N N O V O U M L N Q M M P S O G I N R K K T M S P P V W X U Q N N P T I N X H T O V T R H P S M L R K S I [ O N S O V O E P O S V V T V P Y K J Q J Q P V X K R N I Y I Z Y H R X G K Q H N N S M O N O P P J L Q J Q T K P M R W Q V L I N I Q M J S Q P U E O Q M _ R N H X T S W H L C M M R M K M T K U R R L Q W S F S R I K P S P Q H O Q Q R K L P R T G Z Q P S Y N B K H M S D K N K T P Z U P I R [ J O S L Y F I Q X L O N H L H I K W H K S I I U U Q S L N J O M K J O P L Y L X T T J M O O N K P N N M S F Q P M R J U Y W L T I O V H K U R U R K E P W N J [ M J O R Q O J J M K Q T N T P P Y X L R M J P R G L N M G T G D V S T Q V M L E J J P S N P N U M O S P L K L N R R R J N G O P S S Q P R N H L V T P K S Q L _ J I Q S Q N R T O P Q P T P K [ Z O P R N L L T E W N F X S R T M M O S X O W I F L O U V I O O S K K Q J N S O S P M L K U P T R K N G P L M M N O Q L J N W M Q I O L R K I Q M O S P Q P V I K N H T S P Q P O H H S N K O M S R Z I T L I D U V Q O R K N M Q Q M H L K P I N P Q I K I Q O I P N P H O Y T H R Q Q N N F Q L S N N H M V M Q Q K R T G O E U N J G Q R O J B U P N I L P P N K G U R P F I R S N Q H O K V W J S T L R H K N P K O N H P T Y R O Q T P M ] L Q M Q G F L K J U R R Q P I H S M O N R N V N S K H I F Q O O O F J Q S Q O L P Q Q U Q L N M Y M [ P J J T R M O M N P P [ L N P T T R X V T R M S Q L V T N W W L U I O P N Q N G H U P P O [ P T M H T Y Q M K P R O H O P J N F L K U L T U Q L M H K H O S U V I M N Q L V R G S S O S N U L P H P O O Q N U I O O Q O S H R J T Q L R M U M T \ H M M L O Q L T J O G E Q U U P U X M R Q Q N S R L O R L G N P F H Q Q O N K O T L T Z K S S Q R P L K I W K O L P P I P J R Q N Z L S N I H Y J K Q O U I F U O O K O U I N A O P R R V I L U R N L K I R N T T O K M L M C N Q O L E P S P L L V X L M Z G O I U M Q R I N V N Q M N M L L V R G K T N F M M \ T T H P L Q I R N N V N L S I M J C M X G P R J M G K O Q O K D S F P L O N J F N K P H W N Y M M V V O N Q S W N O Q J Q O N H V J U Q V Q T O S R L Q R V J J P N H P K Q J V K M S R M L P J Q Q S K V N N K M K T R O R R K M S W Q U R M W R J S I U M N N P P L P J \ M L K X T J I K M N V K J P I J U L P U P O J J S O L X S N F J P X L I M ? T R J Q Q R O N S K N M P O R U S L M V L O O I N N P U S Q N J M R O M N V S L J J Q X L U T X H L G V L S H Q R O N V P Q O T N F I X J N K J J Q M V U V K U Q N K K K T O N I P J F R J O H Q E K J N N T R Q R K P I K X O P O I U R S S L G T V Q T I M M L M R M X L O N X [ U V K N Q T R E O Q K M T T J I I A G O M T V E N P R F N W R W M H N K W O R X Q K N T U R O L T Y P O R L M I J N O I M P U S R P P N R J S I X M N G P F R V S H U S K J U R P Q H N L S K F H S M O S O W S O Q P J L U U P P V L W P P O O X F M L G M P O S T N H N S K O U W T M O J P S Q L K R L O P N I T J V T I S Q V T M M G T O R R V L R T Q U O N L P O D L Q K P R H P G I T R M F N U M W N R N O N K N P L T J R N I L I T P V H R K A N L P W R K M U Q ^ N Y O M A N K P N N T N S L E P L Y J Q P R Y [ N H R P H F P R N R N V X M E N S S V N M P O H E M M R Q E J L T O N U G V I O R N K Q R Q M O J S N I V L Q I I P N K K J C J O \ T H R Q O T J B H S I L N Q T O R K S T N M N L Z V Q R I O L N B F D J I Q O T P S Q R R P N G V R F Q F S T T K R N K L U Q N Q M O K X N R I R E V M K P B O T N M V P R N M P R U M O P P N O T K W L S D P G M N M S L L L I V [ G E I P G N P S Q Q J R K J T T T J O O Q [ J J T H G J L L G G O T G T S O P K L P U L M N H H Q N [ R Q X S J O H F N I J Y K O E S Q R W F N L O O U V L N _ T N L J N O L U R M L Q F H W C O P R X M K J T K L P U Q N S Z H N O L I J S I G T K I T O S P V R O Q K J O P I I H ` \ V O R O M F O J U P T V M L U K R O F O L Y J L U O P E J A R N P I G T U Y G M O M U T K S M V R Q T O S L O T M N F W T U M U O O I G M L L K G I F N Q O H K N K K H O [ \ V H U R V N K N W U N T L P O O K S R X O K Q U P M Q W Q N O N P P P M I Q P L P I O I N C N T P J L F P H R T I L E S N K S V Q P T O U a [ ~ ~ ~ ~ k O T T N T U N L M S V N V H H L J Q H S N P P H L W B X N H O N S O P E L W H Q L G U U T S Q Q P R W P Q P I O U K [ K R K M J Q I M L C R P S [ K O E R P M F O D H N E T D D U V J Y V Q O R O O E V R H U M E P O X M V J I M Q O Y P V P S R U J S M M I R P X J R X K Q S I F S ^ J N L J O M M P K R K R L j ~! !~" !~!2 ~ p R V R K T T N N N O K K R N H P U N O H W E N V F Q H S G M S O R T N K Y Q N R U P P R M O I V D Q K N K R M L R Y H L F R Q W V W U M J Q K H L O I I R M R M H Q M d ] ~ x t a N P H S H S G J J R J N V N N K O H J K K U L L M O Q Q P J O R H R e T Z Q Q T O K T I K P Q N K O N O P T F M Q L W J P O e ~!~#X%i& $~"~!. ~ a V R Q O O P O N Q O U S E M V J M A S U I N Q P V U L F M T P K O I O L R H T Q R S U U R Q P Y X X X Y G M K R W J O Q X Q N H S U N M X P W N J P O I L S S R e v! !1!~![!  ~ h V H H W K M U K K Q K I V W Q T O K V T N Q P N D J L N X R Z { ~ ~ { \ X R S Q \ O N U ^ S K S R H U K U I T O V Q H M ` ~!~$~)N,~,3( $ !f ~ U Q R K T M Q P G _ X U M Q R O Q P M O X P O J Q M Q E S Q S X J M G T P Q S Y M O W I P R ] g ~ ~ ~ ~ l M N M S O U T N S W H O V D N V P R P P Q S Q J H O U ^ ~!P"~$ $r#~" !  ~ Y M R I M S I S Y R I P P N O F N B N K N Q X P N K G V Z ~! !~" " !? ~ ^ R P R H R N M K O L H M I P M T W S N Q L N R r! #7'~.!0;-~(-#q!  l U Q O P J I H R P J M M U T C Q N K U T R M R J I N U R L O H R M N K Q N F [ Y Q J K O S d ~! " "V" !r ~ q Z N K J Q M N O P V L Z [ V O P R C R T P N S T I X ~!T#~&~)~) &J#1!# ~ X R K D N R Y Q S L I O H L F N R Z N P P O K O L Q X b! !~$ %~&o%}"~!c ~ Z R P Q T O R Q Q P J K V P K I O H M L K U T ~!d$ ( , ,~) $~"  ~ V L T S H K H K K G E H I W K W C H O M P F L P E Q V L C L L O L M X O U O O R R M K L S Y ~" $ &~'/%~#T!b ~ [ P M M K Z H H I G T R N S F K T Q N J R J O R R k! "~&O* ,~* &="~!  s O T K S Y K X R F J O V J L N O W N K Q I L G H P S f ~" % *D-~-~) $\!~ ~ a K R K L X V M J F E O P J U Y H N N P Q P V ~!/"~$~& %T#i!~ ~ g W U X O E P [ R S N S E R X U M T L Q I X H N S L I O H O N P M S R M P T P Y N O H Q X s ~" %~+e/~.~* % !~ ~ W V P I R R P N W I T N W I O N J Q R H P K J Q X ~!B# & ) )`' #c!w ~ e R M E K \ T B V T T S J T W O J Q L N N M F P M X b ~!F#~(~.~2l/1)N#~!: ~ Y M V R X O ] O N P S M P L V F O J L L V V P c ~!0!~" !}!  ~ b O Y M O O V O M O L K S N N O Q N L L H R O S P W Q E O R L M W W R G R P N U P X O T T Y r!^$')~1@4~0~* $ !S ~ U N T O O D M P N A Z F P E L M M V Q V V N H V Q ~! " #~$~$$"~!Z ~ ] Q R H Q U P G S Q R M P P M T Z P J R T Q O T Q K O a ~!h$N) -C.>* %""  ~ ` P W T Q W M T Q P U O K M L O M R I I O J M V W h ~ ~ ~ u ^ Y T I U K Q U Y O P R Q P O T I R Q X N Q T V O L V Q F U P N N Q V W L L P \ K J O V R T N Z ~!~% * / /7+K%~"  ~ _ M Q P P O J U L K O S U E O L Q G U P P M P J F L e ~! !V!~!A ~ ~ c T F P V K R T R H N Q N U J Q O H W R M V S N W K P M T ~!;# % &~%~#}!~ ~ o W D R S N N N Q L R M R K N M K M U P M M R L V O P M c [ S L G Q K O X N V R Z R V N [ O N U Q K L O Q D H M R S L T L L J P S L M P U R O T L I J O S H [ ~!a#g& '~&~$V!~ ~ c T R F G S I R V V U M L Q N T E S S U R J L K O M L W [ l u ~ c a [ M G P W U T S M O K R H Q Q R S Q K R R M J U N S V L Q c q ~!D" " !~!  } Y N Q S L S C M X Q J N Q K T N J N P N R N N O J R U N T R C X O F P T K N G I Q T X Q O N M S M K T P M Q Q M M P L P S S K T Q O P I R K R R I L P C Q J R L ~! !O" "V!~!  ~ ` K L M Q W K W H H O K I N O I Q M N R Q P M M L V M R X Q Q [ ] R V Q O T T C Q I M R P V O Z K I O S P Q T J H P N N Y J L K V a o ~ ~ ~ ~ _ S K J P V Y K Z L Q G Q J K E W L N X O T V K Q S L P N N J F O E J K R M Q O V W Q M T T L L K P L X O L K O Q M S T T N L Q T N P X N P M J W T J P M P O O V M X q x ~ ~ | d Y P P M H N J L N O L L N L R S I N M M N W O M J M V T O S S W T T M R K R M L T I T E E Q T N X H P Y V L U N Y I U V J R S J J T M R ` W E U K Q P U X \ U U P P I O V N O H R O W G U J S F O Y Q Q M Q U J L M G J R N T M L P K P Q T O Q U J Q S I P E N Z S N K S O N P K H J O O P U I I U S M P L S T K U M [ M S K X P G N N R M F T V S G H I R M Q O T C K R O ` I L U U N M K N P R T X G K S M F Z L P J O W K Q F N U Q J Q M U N L W P N K S M H R H I T K N P M S P P @ M F T H M S J G P M P K M S J K Q O L N O B G M K W J I O Q E N R R J H M P S L L A N Z N F N N N O R I W V R R R P T K R Y W S Q R R O M J S M S T F H H J H W N \ H H Q T Q C P S O P G O N L N V L G I H Q Q F K U I L S O N P K H I G Z J R O H U L R M L X K J O H F Q R Q M R G R N W N S G R N Q L S U H J X T O L S I X T I S P Q J H @ L T M S H U O M S K J P G L V V Y R N V Q O G P J H R P H K N K P X Q V Y E P R \ V K R P U O O O W M V J J I P Q O Q S P S V S O O U K L N S K M M M R S P Q S O Q L G Q V K L K L N M P G W O M N Q Q K T K O L N M N S M K T Q \ Q J M H R U I W N S N S U M P K Q J M R G L R Q S L R I S I S N I P N M O W T Q W I Q L W O P D N L T ^ G O L N P S G K P K Z J [ L G J M R K N L O O H J P U T E L S H K M O M P N N N V K O V R O I X R P K N O W M L Q S K T N T O P L P L Q V N M Q S U P E J L Q L X M N U U N W L Q R O J T R M H M O R Q W L J S Q M R W Z P N K U K J M L T O M P N X L M J P L N R P T Q M H I O J N M S P S R P N H E Y W R O Q O K V R M O O I Q T J F O O S T I J M I J H T L Q L N O J U P N Q L P J M G H S U T J K R N R M \ N M I S K P O O K M T T T H L L L T X G V P P W K I N L P K O O S K R L T I N N Q H U R O W T L Y P T P H P R N L M W T R G O P L P W P G R J N N ` N Q O L T N L O U S S H Q E F S Q U H Q T O K M O J R O H P K V P P R M O U U O I T U U U T Q N P I [ O M J Q J K M N N L R Q V L Q V O N Q T U J S O N H M J C L K P I Q C M O S ] V J P N N H F G R N Q N O P Q T S W K S M K T P X L N I I L M J R P M W M R U R Q Y M U Q O M J S H R U T L N N R S X P Q K S T Q H W Q O N N Z J O U R U O Y N R U J H S T M W R N J N M W O P M Q P T O Q Q O T N H R T L H G K V M P X P K R M Q T R K F R O R R Q G [ P X P S M S J F L J I M P J P T S W J R J M O P P F N L O N R H M P N D K L M P M M L M K O M O V J P N R P U I K V U M H O N U J X P D P Q O U Q S V S P Y P L O L R U R G Q J O N U M R [ ^ Y T P F P M L G P O J W J U I M O I R M Q K K R S J U P I M J Q R O K Q R K N Q T R O M O H T Q O U N M ^ S R L K K T R T T X R D M P J P S T H P P K U Z V U R M P S P O N W Q R S P K L O G U P J J S E T P W U H K W L T J R E M O P L W Z O I Q C S O Q J O V Q O O Y S N I O S K Z O M N M H M T S U S Y K S [ L G R Q N Q K K S F U O U Q R O M J N E S I K H R P M R J G L U Q R G V L L Y N S P P V O Y T P F M P M X L N W M N C \ O T O N O U H K H F L I N O S H Q P O R M J R Q L G M O O V K G U T Q P Y S W N P R Q I Q T T I M V R S J O W O Q T T O E H T Q K P V M R N T L Q K M M K I S L Q M T N M T M L U H S N M T P R K H T H P T H Q S V Q K N N K R P T N S C G R I W N E M R M K R N T L I K T S W Q N K O L P K W R T G S G S Z L O R C J L R P ] K Y K H G N O M L O P M M P N M K N J P Q K W L C N Q L W G W Y S O T H Q O Q T K M S T F M Y N O N P O H L P K Z E M G K J N N J I S P L Q U L H L L Z L C J P D M S O S O L F W O M T K U T H G T U T Q J K R Q T M M I G P W F T O L R T I L P Q O O N Q N Q Y N Q K U T U Q K K V L G O O I P N D S N S K O J J E U L R S O M O N J Q M O P G M Q N W I Q P U L P S U Q S H L Y L G T T N K P N M J T U N X B T K E D O Q R U L W P Q Q N Q R S K O Q P I H Y N N H ] X I K L [ P P F R Y L R M I S S K R Y U S S P Q E P ] K O O O J N K T L Q L W S H U O X O V M S Q J F Q J R M O L N P M X U L T L N Q U Y N P I V I T Y R L M M N Q N L M E P P G N K M Q M H Q M T [ N O R M P G L L J J H M J G M S L J F H Q V X M K S U O V M T V M K W Q W P V Y [ X I O T L N D J S Q H N X X Q H O L M D M S Q O Q D \ P P Q T R W I O V K P M W G V T H N H H P S M O P N P T P W N S J S J K O U M K K Q R T \ N Q T O ] P O M S P F X L T P D O S R K O W M N K Q L X N S T S Q Q P T W X J S W L N Q Y E X G N Q L T K N N ] P W N J U H R M J G I R S Q X N U \ O O J S H K Q W M R K K N T H H B P I M J L Q N H Q F O F S L [ P O Y N N L K Y J I S O C S G Q K L H M M N H F Q O S N K G F I P N J O I V T V S [ Q T N L J L Q P N I F Q S M M L U S Q R O U P G Y R V R P T W I N _ L M T \ > Q S V V R N F P Q I J Q D Y V N J P S N ; R T N S R I O R G S Y I J P L Q J J Y S R P M F L H R L U G P L N M X F Q L M Y V X B Q J I P J Q L D J T N I N O X K H M N U G T L S(~%  T R P Q U R N M R P P K L R F N L O P R R K K K E N N V N N I P G N Q S O M C \ S K T O J M I R Q U P U \ J H L W U U J S R P U N L P Q Q O D N H N N V G R N T L K N V Y [ P T L R S I Q Q O L N T H H Q O R T M G I L J M L T U M V I G L O L L U S G P F U S S I N X S K Q N Q H N U K K W I H L J Q M L O P J N P L Q C$n#P V M J R S S F V Q S U S U O S L T K K R P V K O D J L P K H Q L I O L R K O O O U I T K Q N N Q K N Q S T P L I Y R O Q K P V R N J T K M N M N I Y J Q H L P U H P H U G Y P R T L P P F O P P X J R Q Q P I P V J I U O K L Q O K M P L X L X T Q I N M U > W Q O X T O S J Q G D K S X L L K P J V O K O J P J O M K Q R S V W R O U J S L N N R T V T T L M V X J N N Q O Q R R O R G Q M P P Q P G K N Q S G T K O X J G L T D V S N V P H S R L R L L O Q H O R Q H X N K O K Q G S R U W Q R G L P R D X O W I R N W K O J R P F N E Q J L V W E N N W T F R K O U K D X S K W R W J R R Q N P X Q E Q V G T N F Q T K N T S O N V I O U Y M J M S P P M J X V P Q R J R N O P O G W R T Z V L S M S P I K P Q R R F N P K L O I O Q N P R J R R B L V L P N S X P M L U U K F F P J T O V L G V X R O E Q R Q L J H L N K N N F S P M V M M J S K R A G J G K I S E M H M N O R T K O O M W N R S O Q S R W Q G P H [ L H Q F \ T S U F I R Q J L Q N U I O Q N Q X R Q N J V R R W U M Q N O Q T I N N M Q I M P W Z I T O O Q K K P L S N P I ? U W L M S Q R F L P B R S N P J Q R O T I N O Q R S N O I T R V N K K L U N O K H H N V S T O R M F P O L M X S I P O R W Y O M O Q N G Y Q D R N S L Q V Z K R I R R X L P J H R J R N P G M R L J O J O N I H R H M [ F J Q M W N K S I Q L M L O R R H O K T R L J R Q Q P K O M O T R Y Q Q L O R Q X M M I Q F U Y K T L P O D O N F J G P R Q P K U H U K L F S Q F G N P S H M F I V N J K J M O V S U I X J R J R O O L M R P O Y U Q M K P M R O Q X U L K G G S R Q P N N K Y U T P N S I L R F F O O Q S T S O I O R O O P O S S U R Q G Q W M E L O T N Q L P P R O R I S O J T O T N X O R J Q K O T P S I H L S M U L N H R N V R S J T N R U M D Y S A G P N R H Y Q O W O P N J M S S K W M N H L K P Q Q M R N T N G K M L O R R K R U Y O Q T U W N M L M N Q J R T Q G M O K U K Q X T P M Q J K U H K U N Q N O K M K T B M K I S K P S H N O K J S J M R O P N K O F M R Q L H I H N F Q G Q M O V C N L V I G L N E N M S L L M H T H Q K E Q N X M C X P H E K J G N M O O M H J Q \ M Z U N Y Q J J G N Q M R H J N F F L G P N H O P N P Q O Q Q Q G L Q O P O Q Y L F Q L O S Q S M H I Z I I O S X G R U T G O O R K U L [ J P T Q F J Q Z S M F H Q K K M H P L S J L Q P Q Q Q R Q L J M T L O S O R N P M H I L H J U K L J M M N O P H S S Q I Q K U X R P U P P W Q O T P N E K T H M V O Q K K P N S V V Z V O ] L S U K N F V P O N Q F R Q W U M N J Q Q F M X R K Q R K I G S J Q _ F V K R K L P F [ H N [ P G T N R R N R N I S L L M V X M N P O M U O V N W I M Q K ] O L [ J H U I O N P M J N G F M T N N N Q I R K O X S L Q N Q W Q Q T O V K O V S O O P V G Q T P W K L P P U T Q J L S K Q M J Y U W V H P Z P R W I P J O U M I J H F H L L J Q M M L Q L N Q L K T P O U H S S E P I X O K P L L B N Q J F L R R W Q O M M R T M P I M J M H N I F K C R V X I J I P N N R O Q M H S K G K T N J R U M J K R M J L S W P S N P C K R B G U N L R T S K G P T C L S M I J N O S ] Q L W P O Q R G R F H K E O W F P N P L O Y O N R S L U K Q ] J N N F T T N X Q R M M O G I T S M N Y I J P M J S M N L O G R J F O L L M P N P Q L K O U ^ ] l { } n ^ P P Q L O N S P L O D Y H S X H P I U N L J F V Q K O W R Y J J N T R U U H V K W U S M P M Q M S M H R Z L L U P Q R V J W T P Y L W T P T Q I P L N J O Q V T K O V K H O I O D ^ R S H P O Q N F M S M F W P X W Q S U J G P H I O R P P C O M P Q P H N Q M F Q R F K K P D H Q K U O M K E R O Q K O L T N Q _ u ~! !e!g!  ~ a L O O M M U L T J K L G K S H S Q M [ Q K K R V Q P T P K O Q P O N N P S K P M I Q F J J L P K W X T U Z Y R O X N I U A Z H X P L M O T S N K N T Q N K G E Q H G K \ O W R O F Q Q O K O J I R B N X V O Q P O O O K T S M N J I Q C L R M P N R U M H J M E L J M F R I N W M J Q T O O [ R S P M O R U W a ~!3"T#~$+#g" !  ~ c P E Y R R E Z S P U I T G N N T U R I H E N M M J O N T F O M Q M Q P T N L P O W P N Q S I Q H c ~ ~ ~ y _ _ L Q M K G V X O P N F M T L I W I T U V S K P Q P c v z ~ q _ U O K R L X N M P Q D L S I L K J K F L T U L S O I M N R P W W Z U W U Q I S P S J H M R T R L O N N R K J G L T R O R D N X X ~!X#[&b(~(C%~"~!  s X M S L L I O K S K U N P G S Q T P K R I J O J O L R Y I M V O T P D U N U I U N K M X I G T d ~! !~" !~!! ~ r S Y U M V M H J O Q K I R O E Q K S Q P P V S Y ~! !e!~!m!  ~ _ P P K H S S R M L J O Q M Q O V O N R M O V K L K O T V j ~ ~ ~ ~ i a I K N J O N J M T S T O Q L X H O P K R R S M P S M T o! "u%~)e+z)~%~"i!  h W Y K I Q Z Q O V O S M P L V S O M K M B S E T Q E T O F F J W F U O M R R O L L G T Z V O g ~!~#~%~&}% "~!: ~ T R O O J N K P O Q Q F M K W N O L S T N V V ~!z# $~%3$ "U!  ~ V M N F O O M L R V J X U I L R E M L P P L V R L V l ~!4" "," !~ ~ { ` K P N U S @ P Y V Q J P U O K X V R P K U S O Z P U ~! "~& (m(j&E#Z!\ ~ W N I W P N O G P T G T Q M M U J R Q N W L V V T S L K O Z Q O O P K O S Q X H N L I N K I U ~" % * -:- ) $'!~ ~ V T O V T G I L L P P E V L I O R L N R S [ ~!~$ ( *~*E';#O!L ~ T E M C K V U R Q O T N J L E L N L Q M R O L S T h! "&$r' ( &;#n!g ~ V J P V S K R K T K Q R H Q O H F R K P S P L P K H R v! " #e$D$ "d!@ ~ \ S O R G R N R Q J O G R T O L C H N S U P P T P V L T F K K U P U N U O P L N L L S O N M U |!+#z(~/ 1~/ (:#~!J s U M Y P W W O M P V N N L O S V P T Q P I p! # ' +~. , ' # !  g Z M O S Q P M V I M W Q Q O P L P M I J N N R S ] ~":%~+~0 /~*~% "  ~ ` O J L M M M M F R L Z O G Q Q R S U M V T T P L J Q ` ~! !Q!f!' ~ w a I C M X R U R @ J S P L N L N P M W C J N N S O H N R M J R W S J N F U I U L J E L K O N S W ~!~$A) - -v)d% "  ~ c E F P R W F N F V R Q L Q Q O S N O O N W ~!0#e&~*.+ '~$ !~ ~ V U Q K G O J R L S R N J W V N T M Q O U G X T L ~!]$ * 2 5~2~*_$~!r ~ L K R N O L P J Q M N O R V P L L V S M I O K R O L I ] b s { } u c V Q V Y R F P O R N P U I L N C P P U I R H P M N L S L E U R L F P V J R D K @ L P V M U Z J R V ~!B# % &z%~#~!~!  f Q K G P N S M R M V L I E N O L J V U S R b m! ",$ % $u# !S ~ V T S Z L S T L Q Q N U Y R L L P \ G N R S M P T ^ ~!~% *~/~0 , & ". ~ d K Q I M G R I J L R J D U H L S S H V K R Q M L N T S O P Q P I Q N W A L K K M O M J P G N Q I O Q V T J Q R M J L I P M N Y O H P P R K O Q P P O > M Q N O H I L S k ~!(" " !i!  ~ S S L F P H U L P P G N P X J J W K T L M Q Q P n ~! !~!~!d!  ~ \ P X L M S L K F T R P N P O N S H K M L J J H S S ` ~!r#|& ( ' $~" !  g V M L ] N K ` Q [ N K J E L P J O P U P L O O K T Q M R M P J P C G _ O M K D S M K R T I H Q Q K N S X N S E M I L S H T M J U N L P H L R L T P R P N L T U W M L O V X f } ~ ~ y e O L G D X U Q O X H Q Y H J G W T K P V J H T N K P j x ~ ~ ~ c W T H I V Q M P O O J R M U M M P Q N V P L N P R ^ U V l ~!X" "5" !  ~ k N T X S O R V Y K G T K Q O S L O M N F L L K S O J L N L U O K J Q Q S X V U C E P S N P S E P W V N P C O R K Q T R N T R K T Q L L L M P L K R V E K L P M M I U [ U O Q M N X U S N U E Q L K O O I L N L K M S Q M T M V P I R M S L U Q Y O Z N P W K X N N S R N U O R O P M O N I M L S J P H J U K K M c p ~ ~ ~ { [ [ T M H L K P M J K L N H T [ L R X G T L N R K W S R V P P U L O X ] W N ; T Q R M H K J K S K K Z Q R P R S O I U N Q I P L S O L T Y J R L P Q Y N M Q T Q L V O S O P X R O N ^ S Q O N L S I M O R Q T L O \ K M M M F [ T P L O N I J M J L U N T P K A D I T H L T Q G K K R N O D M Q W H M K N V R Q O Q T P X Z d N S S K I ^ S O J M M C O F P U J J E R I T Q J N R L J T S S O J M L N Q N U J H T U M Q P V J P M L L T S K L O P Q N E J L F O R S K J W M O O R R T N S G I G O M P G M U N N L O [ W K K P P H P P I X F I R M K R L X M R H M O T K O R F M M K O R U I N O Y G J Q R R F P N P S I Q Q L M N S O M M K M P O S R Q L P M M K O N O R M E O L P O O P N H K S L Q L N X N O T M S S K X I Q N R I T Q U X N Q P L G M T L H S M H U K P N S S E O P J J I M T L S G D U V P A R T I P Q K X Q G W L M K M K Y Z T M M P K R S L E P L R W K W I P Y P Q I I P S P O M T T Q M N K N S I T U O M J M P O J L T T P J Q K O V J H N H N M L R V G R M O R I Q S O O J R H N Q K I R K F I K M L N R M N O W Q T L Y P J O R O S P Q V K J D L I Z N R N L J T N L P Y J P M Q S M H R N T J S J Q L M Q @ K R O N V I H M O J F Q N Q W O P Q L Q K N O L O J K O E L T Z O O L J M \ X X P H N L K P P L J U N U G M X U R O P I U X M I R N V N P P Y ^ P M G R M N O O Q U V O V L R U P I R W O R J N O U M E O W J O I S P P R Q O Y C P E W S Q J Q M H S I S R T P M V J P N Y D O L M J S O R L Q S L K P R O M N I S M L L Q J W E Q R M U J R J L X R O D M Q O O M S S O S J T O J P U S T J ` H G J U V N O M N K Y K C P T I R L N W Q P H G N V U R Q N Y N S L B N N Q Q Q Q O F O V J K J K N J Q G Q M T R Q L J U P P N Q L R O D Q K L Q O I Y P U U T N U L K Q R K M V M Q G I O K G H K O Q O F U L T Q O G U N M O O L I I R N P J X O P M N V T P K I V H E P K O K L U P I S N J M L V U S H ] N J O M Q M M O T Q S J H L J P J P O L S J G D O S W T C M S Q W M U G M G M M O O S X S H Q K P P J L R P T O Q N S Q N ` P R P K N M P X ] T T L F O M O D P R R N P E Q K S T U N U P Q S R H R W C M I J O M O N S M Y R N H X P R U I S H U M P I R O M F Q U N I W K N G X N R O L M X L W U O K J N Q L T P R N O G F L N L N N L N H V P T I T M V R G W M M O K T M Q C T N O U J U V S M O N R G V J V S O N M R P L Q V R N P W Q S R U R W L L U K Q K K O S S R T R S T K U I U O P \ H P O T R R O K P T P L L L K G U R H \ B I J N G N O H S N P V R P T I L R N Q N M O R S V K F O Q W P J T O Q U P O N J J L R N M X E F L V L J Q D V I K R U M H Q P N R F I H Q M J [ O T N U O W M F U T K N H Q U W P N O P H P O H M N P J R S O W M N T K S S Q L P O Q R M L N U L P H R G O P I U P N Q Q M N H V P S N I H U E T Y O P S P L K J N N U X K J S I K [ Q P Q S M M L Q T Q I Q I F O N X N N O S L I L K K M L N L H S O N P Q M M Q M L S L L T P T M N S T R J P R L S S K V V K N O K H [ M Q J M Q H P O K O K T L S N Q G U K M O H M S O H T R N L T M V T V R R J Q L O N S Q T N K L L P Q O R O E U T I H N N W M Q T S V N J O M S R N M W T N G Y R P I M O S M O L W N Q K Y V N S S U U K R L M M T T Y M T P N M N Q J P L R J H P G P O T R J Q N Y S O P M R H M L L S Q J T L I N V F L J O P L Q V T H S N P H F D N I L Q T R C U U O Q O O R N V N S J J M M L U O F K K I M L S K P M X N V F N Q T K R L K T J I R R F R J L N J S O T X G M O F M O R G L R N S D S M X L Q J S N P M I B S H K L K J M M N Q R P U P R Q O X R P L J M Q N O R L N S L J M D M R P S G N S O K P T N P O K O Q P H O N E S N R T C N E T J O L P N U U [ L N O O P K P P K M H M M F X S P N S N U N W L Z U [ Y O S P O P M J K H S J O M Q N H V C L Q I R P Q R Z V N J N [ J Q T J Q P R N I Q Q M L L S J M M U G L R T L K G G T K T O F O P S O M Z J Q G K Y L H H R P P F L N U H V O O L J K G O J W R G J N L Q S H W G Q S I T R M S O L N S L S H S P P J \ L L T H I N P J J O O T P T ] N H R S I O L M P P E W N P L P N O M S R I P N T W M O Q N P S U W N M W L R R P M T P J M S L K ] T V S O N K O R F O L M S I P R S N N X Q H ] V R G M G S I R M P M S O N V K T U H O O O Q N G Q V L S J R T I Q S V L W X R P S P I U L Q J M S O G S L U X U J [ J H S V C Q R Q R U U M K X L N Q K U N R J O S T J M I M O X P O M N M N M Z N Q Q T S B Q F S P Q V P Q G P O V G M J L S U O H O U T V R P D L K U N T S K V L K S R L N Q Q R Q L V X K O O Z S T F U S Q N O L R K J J N I N \ P M S J O R F E O O J K N Q Q K N P ] V O O Q E L J L S C N N H U N Y P U V T T S J G G J X O P O L S J R ` M N U @ R K H K X L Y M P L F W S D K T B O M R U I N R U I L O J V R M I F Z S I Q I U P M Q S W P V M M N M V U O J J U T Q N I X V Q H Q P L W N T R Q O P P O Q M J M P R S G O O S K S P M T R T S S R N D B O O V V L P S J I T I U X I B O P W P W M E M V U Q T I O I R N G H K I M L I K P I G L S J L V I E W R P L E Y V T V H R J J V O Q L O K O L N Q R B R N C S N J K M P H U S K T O P I W N L H I U N M E L Q O P N P P K S R H Y V U L R M N N P R W L M O M R Q M I S I R P J L N Q K P F V Q F O S O [ M K Y Q W M M E N L N T H V Y S S R U R N U C P N Q W N U K Q Q Q O Y L R O N T O P L W L X Q U L Y S N L F H L R L L I L O R N R Q O O Q J O L X N R H J [ M Q Y V R M O R M V P M R Q L T U O T W M G K Q Q N K V T W L I I K X Y U O K Q Q P S V F P K I T B L M P W P M S I E N K M S W K K N L V S M O O T S J T R G P R P Q M X P P P K J K Q G Q H F O S M N E N M K K N I M J O O R E O Q P W P Q S G M G J N R Q X R X G H O O K V R J [ F J E N P P R N R S P F N O E S N E O E P M Q M P J P M O O S N T W H V U Q X W L Q H N G M O J M P D Q O L M N J V Q V N N O W H V U O Y O I P T N P Y O M M M P H O M H V C U V V W H P R F S J O N O Q U I M J T J N L V H R N D V M R Q H P I V D O V G M O W R Q L M J L J M Z N Q Z K K T N Q L Q O H R R M M N L R P S Q P W B Q P Q P O N P V P P M U Q T P R L J K N Q I O T L H J O P P Q K [ V I N K M R Q Q O K F I T K T V R M S U I S S P M P O N D V J U F K M K K I V R T N Q M U I K V F M L U N V(U%p O Q S H W O U W M M L I N M K N L H Q P Q W J L O W M M U L H P K K M P J H J I @ U M J L K O O K L H I H P K M O S Q N R H H \ J N T P X L L K J H R M V N J H T N Q T S Y T J N I J Q G R V W L Z ^ J Q S V W Q L J O T S K S V T Q T D I L S R O J K P U S I L X L T O P [ N P F P P H Q O T N I N O O S S L U A M D Q R$r#V E V M Q K T M N M M M O N M F O R P G X S C Q R V T M Q H P K I W V T L S M N L R N F D O Q U N L Q M J K P X L S J R W N S U N M O O L E M L Q R Q N P W R P W R H L Q L Q F T Q M(f%~ G Q J V T J Q B D K N J K S S K N L S O J M R Z S Q T N Q V O Y L V B M S O L N F J O U Y R S P R O M I P R O Q R F P O T S N L K J I R N P P O O R O O S X J R N L M S M R U R T N R P L \ P F F L L N S O Q S T L N R R J P L R O U C R H O Y P K R R O L M V L Z T O R H V T T R R I L I N Q O N J Y N R L S R K V W T C$i#r U N M W M K L T I P O S N N R M J K U I N I R R P K O O M G I Q R P Q S L I M M G T O L O R B V I O L N Z K E N H M S L O L K P \ S Y F O S S W P P X G O O N L L I K T V P K V J N Q N O I J [ \ Q Q J U Q L U S P N W Q L W M O P O M H O L P L X T S P M P P N M T Q Q E K P J M O M V R I S K K K X Y B T K U Q N R Q J U N M M I N O M \ J S O K V P L G Q H G Q V L Q N O T I Y P L O D P R N R L R Q L O Q M T R P D ` O I I P L M V X G I J W E M M O O L N U P S T N W H I K N X O R H L G J K R O N N O L W P I V P G V N N U R V T O M S K P S @ J Q Q M P P O K K P F W N M L Q D J L R I L Q Q N N H K W O R K I L O J M O E M W S U J L O P L S L K N J T M J P S W R N M M T L V V M I Q U U V [ L J S J S W H H O O O O R P N F @ L V N Q P K D N V N L U D P M P X R S T U K K M P P I I N Y H T W L V S O M R T L X M N O O X N K P H L P L N N N S K R O O V T Q X Q V N P N O M L P P M O K Z U I O N W O K V G U N N M I L L O J N U T D I P R R V M L K M Q S N I S K M R Q N L R Q O K M L S H M P Y S P M V N N Q T M T S T N N P S L D Q V P J L N K N F M X J T H I M M O P V P P R M I R N J T O I P J N O K U R L C P C T S M O N L R J O V N Q O W R M W P C N T E L P N D K O J N O M V Y L Q S M T L H V R Z N V K N U N P N Q M P I N N P W M Q S X R K J K T P N J S O U A O K H L R Q N P H T M R K F P N J N P P N O Q L P G F H M M L N \ P N S K M M J K H K T Q I Q N O Q M O P P P G I U T M O J N J N R T Q N O X K Q L L M G Q N M K J S O P M L O K J M M P R O J K T L R K M O Q ? R P O F Q M I U S K Q M P Q L M M T N P N U W S P Q L V N S P L M O J L G I P L J U Q R Q M S R K Q L U L O U ] R V J T I J Q O S M K H M U S I K S C O [ Q R T J P N T E V M R Q K L W L M U N I Y L I U O L K I S O P T Z O Q P P O R Y L J Y D S I O R Q V P R J S K M O K O U H K P J K P P Q V O T S W X O O R S S G N Z M J R H Q P N L N Q L Q R W M L N S M M N L L I K S J S N N N T S M W L M V W Q P M V O W Z S N P N S L W D M P M K Q N I M Q Q J T M P [ Q U M M N I N P L O E O P H O P X J T I U L V M P L T P Q J M J S F N Q N P X P M R L G O V K R L M Q J H G H Q N P Q @ P S L N O W D Y L P G M K V O J W L Q P Q S L K T H K V Q P I J P I P E M Q J M O O O J K G O H L Q Z L Q P E O M T V O I V L Q G N O R N G L Q E L Q L T R J J O M P I B Q K K U V R O O N K R O L N T T O O M I G Y R X O L L R R N H I Q R P D T T V C S P M M L J Q T I R P I P P T R L N H [ L K I K M R O S O F K J W R U M M O J J M L M O P V C Q O N T J Q O D R J L P L I W R S P U R O P P L O M R H K G Q O O I S F R Q L ] K Q N V I I V F K R H K S O S S S X Q W K N Y G Q N O Q M W Q O N K N N Q R Q M W U F J K Q N H H O N U R K R K D R V L Q O N J V R K O V F S K O N H R Q R R L M L R M V O Z L O S P O M K Q L P U O L N M P Q J M W L T @ O [ W O T R O R P Q U U P N W S T V I Q I J O I O N N K P Q N R O T H J W G K I K Z N M W I J N R H K R R R P N K O \ V R R I U P N P [ L O F T W J M L T N N P J P O N F Q U R T R N [ Q G M P N Q ] T N M O P K O H J S H N N O U S T S O M W I P J W U L X R S J N P O R O L N N Q N Q P R D O Y O K S N R M W Q T P P K Q N R J T M S M G U Q L R Q M O J R O K Q J J W R M L Y L P N N M N G S Q X I M Q M R M N P B U I Z I K L M Q K N M U W V U L P O Y S M P J O M K B R J V T R N T U F N Q Q H X C O T S T I O M N Q Q U Q O L I N Z J P O F G S N R V I M R L C T L O Z P W K T S N M M U K P H P N X H X T ` Q V T E O ` P T O J J C J L K T S S K Q W P N T I G M R V < P I K U Q N N T R F M L L U J R T M S S H L G S N I R K H S P N F R U W Q U V I K K L Y O L U X S O Q M M N O V P Q P L O P K M M M S X K W N O M S L T R U K S J Q Q O U U F T N P T R V N P S M S J M M E F M N M S Q P K L C J V U U U N H Q Q H O M S Z R R N T M V R V K H M N T R O L Q G M P T M P L G C Z N Q Q O F \ T U K H U U L M Z U M J M N S M P T P T T M V G P Q M W O N I L O R O L T O N L V J O L R H R L @ O U K L Q S J P N M U N M T M R V O U R W S N H G K E Z Q X F V J O G P F M F N J N M L M V G Q O S J \ G R F Y N M Q P S T R P R G R C P S O U L X I P L I P L O U S M N R Q R Y N Q Z L M M K Q W O J H Z T T S Q Q W M P V R Q G O \ U I Q I U Q F K Q I L S Y M T H J P T G P K J X O T O Q L K G R H I V K O Q Q G O W O M T T U Y O H T U M S V S Y N F N F K U N N P S E T R T L K R X O W K M T F Q H O O V K P L R P F M T M N P T L M M I H I T Q O R E B D R U S R L J I P F [ I T Q Q Q P K L O Q O O I E R P Q P P G L S I J R L P U M P Q O K X I N M W T R Y L R S P U K S N H Q H L H G T Q J F R O M V U L R J L P X I G M K O Q V N R I P F S M O I F L S L O W H [ V Q Q N H M N [ F J ` S L J H N K O S R F N P H M Q Q C N O O U O S X J F O J D K K M S Q V N K I O N S R L Q N M Q J M O W M H T U F N U R N K L K F R K O O O N J Q L E G T F N O U M X L Q X N O ` U Q K R L X T R \ N M P M I L R K W K R Q M L R O Q H G X G I O M N O Q M P N J O M L P P Q P I U R K M Q Q V Q O X X d ~ ~ ~ { d Y O P H M Q Y S R N T L T P P S J N Q M A M N W R S Q S V V M ] Q J P S L D U S G J R G X P Q R Q H W L S J U R I Q P N S Q L P P X P O F O S T S V E P P N X N R S Q I Q B G M D P U T H N J J J Z M L L P W P S Q K U V U N L R W T R M Q D N R N P D O @ U M [ O M K N R O I M L T N U O U S P E Q T S P P U T ^ ~! " "I" !{!  o X O R H Q L F T H M H L S V Y [ P W Q P P N V N J T [ ~ ~ ~ ~ l ] [ Q M R [ O D K V M Q P J K K Q K S O W P Z O P R M Q R M K H J O N I T P O P U S I L W J P N G N L J I P O I X L Q O U T Q P P V V H R L Q W G I S S Q G X L K M P T P M R V G M Q H T S S Q W S O R J R N T K L O Y J N P T O L Q O H O W _! "$$Y' '~&=#D!b ~ X J D S W T L N S Z N Q S O Z L U O P K O R R W \ ~!(" "?" !` ~ t V L U U B Q T I J R N U H H C O F L U J I R M R S Q H N R U V J K K H K T K W M J R N T E K I J P O N R V M T V O X K T R ` W X N R G T K K M S K T O P P P Q P G V P O S R T U M I N Y P N P D Q K M O G M R R ] M N U Q N N L M Q U S X ` ~"T& +{0e/N*~% "  ~ f Q J L J M H L M O O P P N I P P L O M P O d j! ",$~' '~&V#~!\ ~ [ T P V R X W K J O P M T Q F V P L S V R Q O U H \ _ P O R T L J P F T H Q Q T O I R S L Q R K K K U G E N Q K O L V f | ~ ~ s j Y K Q U U S Q P N M H F N Q K M Q L V I Z T T P H O H O H S K O N R T W I S J J Q L M H X [ O R R S L U ~!O$t*s1~5~1~*~$F!U ~ T P W U J Q S J K Z S H P I P N N V P K Q I a! "j& , 0~0C*~% !~ ~ a J R J T W Q U K N N L P O G N R W P \ R Z Y m w ~ r ] T S O Q N J Q W I O S K R Q P R S R B M R Q L N I Q N M N c ~! !~" " !? ~ k Z Y J D H L T L J J G K N T R R S L N W M F R P F S H O M L L L I I N H R L N N R K T L T U T S L P S ~!~% *I/J/~+~%~"C ~ _ U Q V M L N J M T M K T Q K Z W U A M S K O v!~$~*{2>6 1~*~$~!{ ~ U T U P J K J P K K [ R P S R L K M R N Y ~! !A!~!g!  ~ u W Q K S U P K W W W F P S H T E L N P N Q S U R N L W e ~!~#~%~&L% "~!. ~ U N K O W O M Y T P O O Z Q O V Q Q R H N R X P H I P K P Z P M N P K V L O M R M M P J J R U M P L ] ~!r#t%~( &~$~"  ~ ` K L L W V K Q V R Q K N P R Y I M U R F W J [ ~" %%*~/~0~, & "  ~ i Q L Q S U N U R K S N V K T M N L I T a ~![# $}% $ "#!  ~ Z S R M M Z K R R S P V V N F V T I O J U L L N I X Z ~" $~)~- ,u(~$7!{ ~ Y S K J X K P N T W F S E O M P Q H U G U O M N V T K S S P S N P G X K M R S C Q Y J Z N U O T P N U i ~!~" "g" !@ ~ ] X J T Y X I N E K K U V U Y P S O L T Q S P R ] ~!{#_& '~'A$*"(!  g U S U J K O M M O R F V W W R I N O N Y ~!r$ '8*K*5' #J!, ~ X S K N L N M H P Q T J I J V U M G N L O O P R N M ~!,#a(p.~1i.e(.#~!/ } U [ H S O Q S V N M L L K ] I O S Z T L O P V N O T R L Q X N O M P K S N O T X O V U U I L N N A R R W m ~ ~ ~ ~ i V J W [ S R Q N R T P O M T L T R T R I E L S Q V R l ~!~" "E" !8 ~ ^ P M Q L N O S K P X U V P R P N L L T P w! "~&X+~. +<&~# !  p X K S T R J L M K U X Q Q S L M J H J F O P \ R S Y ~!~$ (^,},~)~% !~ ~ X Q U V J K E O R H K E R P J N V T N L E G O N R U S P O U H T [ X M R E L K T X N M O O L T R S J M E O T P H W Q V S P U X L P S I U O H O M L O Q O Q K L J V M L M T ] o } ~ ~ ~ j Q U U U N I T V Q V M Q L E I T K M J N T X m!:#V&~*)* '~$ !y ~ V Q X O U L L N O P M N O M T K N O M T F S S K J P ^ ~!%# $~&~%~$ !~!  Z T L S O R M M F Q H Q Q R S M K L J K E I N W N O K Q Q S I L L P P H N L P T T N Q U P I O [ I T T M T V O T R M R K P L U Q T M I V O P S N Q T N M R L C H P N H N H G W Q T W X Q Z V X Q J M N N O L P T T S P L H T P M M K T ~! "[$ % $~# !{ ~ f K L R R E V J Q P M S J V V R O L R I U R L P T R U H n ~!A" " !~!  ~ c O G O T V K K I J O M Q L J O I P I M L P L S M P Y K R L M T Y S X S Q Z P M H O N M U P S H J S P S H P V J R U T K V T T N I J X D S O M N L S R S N L R X S P G P S ^ N Q K N Q T K [ M C H R H J J S X L O R R J K S U S Q K V R \ ~! !~!~!Y ~ t W T L J P O R D J L Q K T N K J S S F P N J U L W J F T N Y i t ~ ~ w c T J G E N T N R O M V O U T P Y P R N R V J O J J J O T L I \ O K M R M J Q K E J I R N O W U H Y M P R Y M R O L P L O B W Q R V R L R L L O S R Q W I G M W P N H N O J N Y F Q V V O T L K L P T I S S U Q O S R M F M O X J O N L Y Q ^ ` u } w x Y H O L R K P V Q I F J D R W K N S S B W M N U N I W X N P F I K X Q S X T R S R R L Q P R Q G X O G J Q K N P P K N O W G P M M J J M R R U N Q O R L L O M O Y S O V V T F P I N M G U O O M G M M N K N R J T I L N D L V \ I L S N X P M O R L S X M L R J V P O M [ L L N D J P R L Q R K P E M B L P S W H I U \ J W R S O T N S J L Q N O S V H W K M I G N N R Q M S F U K Q N Q L J Q S H R O R M O H K P K J H W Q P N Q F R R I P Q G N U V O N S N N O P M S P W W T I N S Q N K G N O T H O K O R M Q K K V J R O P B I I A ^ F L L L M B X Y M Y X Q N I R R P N F N L U L E P K N R M Z O H S N I S K I R R N Q V H R T Y D V L K L Q Y K S K C J Q T H J S X P N K P W S K Y M W Q N V S P K R U W S M M R R T H Q M L Q P Q J N P M N C P K M H G O N T Q W W P G P O I S L J P R H N U M I L P G U Q J J O Y R E Q V R O V W K H T U U O Q L U W T K H O P N P W T K D N N I R T N M N I V W N L N M J O W L W P M P N H L H O K P P S I S S S R V O I N I V P M I Q L L O S H J M Q K R P M S T K F Z K I L T H K G Q Q Q S Q J U G V R S T S Q L T S J W M G Q N E H I H R G M P Q U S P L O Z I [ L U N Q R Q J O V I T S R N D W K O Q T O Q R K J L G R I O U V U R S O Q S O M T O T J W K U K Y T L M R R H L S Q U S R L V P P P J J Q A L J O S N V L T P O N U L P P O M N M K Q N T N R W J Q P U L J J K E L P W K Q O R R U K U N Y N U I O M N Q D P T N J N V O T F P M K Q N O Q J L Q A O M U N P Q N T J S F P O P O U O P P N \ T J J W N O Q N O Q R P V H N Q H L M B V G P P M J P Q K T N O O Y P J P L H N P W J J L L C E L I N O V T O N P F L P S H T T M N I V V S T U N M Y Q S E O J Q N V F H O G K M M N L M M W P M N L L R L O H R O U C G M E K J O W R M I O O Q Q T Y G O Q X R W N M K Q M O P Q K L I L P P F O R V V G Q H L J G M K O J M Q B R W H ] O S L N V R R K O F O S K T W S S L L F P P S Q W M M K K S I N P S R P W S U E E Q V G P L W Q I K Q N Q V G V S K N S Y G L J R M Q R N M N J T M Q P L Q O Q T Q N P M T Y Y Q R T P J G Q N I I O U R S R O M K N P J O R S U H J F O P J J M N R R V L S L U Q O G K K Q U X E R N M U Y S J [ R P Q V H M T L Q P M N R R Q P G N S U Z N G Z H K G L R T T L Y R T W Q O E L O Q P T N K R Q S P L M P P L M P O K O T L K O J F H S O M O F T N S P Q U N > Q N Q J Q S Q G I S ] J U P F X G N Q P G M O N I U T P Y R M O N K Q N O T S I E G M N Q G T Q R T T V V L M N T M T M N U M F I F G U T S Q V L L L I K U P R G G Q K Q Q W O P T F P K L H I P N O O Y P M J F L O O O Q M L [ R M E J E I N I Y A P Q Q I O V M M S U X I X J O V U K R N Q R J J R V O O [ I L W N M L Z I T L L M K K P Z R S J J H T R Q O V N M Q R O L O W R J P J W L I O N L M U L T M O H R S O L G P J W Y M U K K L P K Y T T M Q O N X L O J S R \ U M G P K Q H V R L M Q H N N R I P K K J [ J J L P G L U K O P N O R S K R N R O R B R L P F L L Q P J N N T M K M N N R Z Z I N R L L R N L P W Q M P R S D P S O W R K O O N S S P K S Q R O G F P [ M P R L T Q Q R O O K G M K Q S U R U W P S Q Q Q S E O L R Q O N E K O R N U Q O S N M T G C Q O E P O S L I N N J M P V U O M B M N Z Q W M T S L R U K P K O H N P T K J T P M Q K O R C M K L U N N Q W P V I U P V R Q O M N M H K J W N M Q T P Q T O M _ J L H S F H S R I M K L Q S L Q O G H P Q X S J Q K P M M O L I K L N D T H L H U G N M R ^ I L N O J M M N R R I L V O Q T O R V K G I N R S T R T M M M Q I X Q T L L I R T N J T K H P N R P P R L N N Q S I R P G H M N J L R R W J V P U K V R Y S B V V U N P U J T L M T M I M S K T P R X R I V H I O L S X I N E L T R Q N S D M N P U N N M O U Q U I N T V I G I \ V M J G P P M L M M U S K P I O R W U H O V I K O L J G H R U T R R M L R L M I S L O L X G J U O P P N P T O T W S T Y L P L D J P K T R R O U K G I U K T Y M X O T P N M T U O E P K R J S F O Q S P L Y I W Q Q K Y T Q R O T Q T N K V D X T J I N R V [ S G S M O P J U P G T L Y Q U M M P C R J U Q Z W Q N F S T R J N N J G Q K K N I P Q T O O F S A Z R K O J H P Q I J P O I C L F H F Q Q J M E Q G U Z M F P V L P W R N P M P R I N Q N N N J [ G M M R N V O V J P D T S W J T N P I N Q O M N M H R P P A Q L N N S K L M S K L N L N S W P J Q O N P O O K E T X H I L K F Q J P K U K P E V S Q L W L P P N K J R V V N M T Z O K I I Q Y P K P G \ P Q T O Q U K U O Q Q Q V S J O T F T A L N H N P P U O Q H K O P N ] Q W L X M O J I S S L K Q Z N U [ S Q L U H E C P K N R N Q M J M M L M D K K S H J O H L T R P O S J N Y I X K M M O Q G Q N Q K L L J R P P M L R T J U G U L O ^ S L M G X I O S N H M P L K V Q M J K Q S J K M V G R K D R Q H K V U K O J V E P J R O H J N H M K N I N S M T I K A N Q Q T N R K S W J N P N Q O J Q U [ [ N S H W I J S M Q P T T N S O Q Q Y \ T S U O I U Q M Q T I S O Q V O T L I K N K W W M L O G K [ G I R Q J B R G K R N K K L R P J N R J M O N M U K H U R M I O T U S W T P P V I O O S R M T N J D V P R L R N R L M K N L H C V O O W N M K H P S J J L [ H P U S O M N N N G R R K P S P U K M R [ P F S Q Q T I P L R J S U K F M Q M T Q I X T I I J P N Q G J P Y R N S P R U K E I U L L G S P Q L O S T M R T I L L L M U P G N P M M J V Q N B I K Q K O Z G B R Q N R K G T X M S Q M H W O R K X V Q S L T W Q J L H T J W P V L U M R S M U N T K X O K R D N P K T S D I V K K K L M K H Z W E I J N S I J R R Q Q L P L M P F P K O E O Q Q W O N R J I F R O N P Q V V M J O K S N J U L Y N T R T Q N Q \ I M V S W X N Q L L Z U K J C N S G K R I T T P O K P V V O P T O P U R Y Q N P P Q P U G [ N M O V N P O T R P M R M G W M M L M K G G M R F J O O K X U Z L N T L S H O S O [ Q P L N U K N O L N L W Q T N Q N H M W R L M R H J M I V R S K O J P U P V P N I R P S P M M N F G T R O P N [ D Q T L T P M T N V W R J O L R L O P G E W R M S Y