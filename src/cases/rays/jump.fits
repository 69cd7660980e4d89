SIMPLE  =                    T                                                  BITPIX  =                   16                                                  NAXIS   =                    2                                                  NAXIS1  =                  160                                                  NAXIS2  =                  128                                                  EXPTIME =                   60                                                  DATE-OBS= '2027-01-06T21:01:05'                                                 END                                                                                                                                                                                                                                                                                                                                                                                                                                                                                                                                                                                                                                                                                                                                                                                                                                                                                                                                                                                                                                                                                                                                                                                                                                                                                                                                                                                                                                                                                                                                                                                                                                                                                                                                                                                                                                                                                                                                                                                                                                                                                                                                                                                                                                                                                                                                                                                                              K V Q X L S Q O Q L R I R N Q V P P R S J P H W G I I S P F N W L H H X T O Q X G R N V O Q O L N S R S M T S S Z U V I P T G O L T T Z O R R R Q K J P R P Q L Q X Y V N K C S N S I O S R J M S O Y D J P E S L P R L O T Q F H N T O Z M J V P X V P G G K K L N @ X H S T R M I R S N T N Q O V Q I I L U J O S L L U G H N I O M O Q I M P R N N Q M S J R R P K L M K ? L O O M P P U M T Q F P N O F U N X N Z P L J K B S M A W F P T O N H U N N S V T K L O H [ R K ] Q O O S T P V Q Z T ] H N P N I T X O R U N W P Q B J P [ Q P T T H J X O I G L N K Q K Q R M W L W M N E K L P P ^ U N R U G K S L M L I N L X L O Q U S O I J R V S T J M P N F N O P N O Q N N N T K N H X N R F L T L S I V D V O G L S T P R I W M J R N V J [ H O S T J O O P P O M P E T S L N Y O O K I P M P E L S Q P L O P K P F Q L V R P K N O Q W L T L ] Q Q M L P ] O L K O Q G T K Z V H Y N J L O E H L O H Q Z O Q M O M K Q P I O Q L N I Q S Q J N R N Z P S R F P N L R O L P J T Y L K V N K Q Z S P K P J S Q M U O S R Q M N N X L Q T I N M Q M K H S I P H M V M S R M M E S T U W O K Q N N I O V V P I N H K J C P B T L O T O F T Q D G O M K Q M U C J M Q O K N S R U J G V Z R J H P T K S M T S H U Q M P N X ^ Q N W J V Q U O S L K I L O F P M D N I N T L Q Y R T V S T T X C L Y L S N P L Q O R S T N M R R J E S U S C S H L P R P Q L X L U M W R O K T T S L R P O L M L E D G T L M Q U R L G P P V J I L L Q V R D W L G Q V M D G O Q L M O Q L K S F R T V O X E M V P N T K J L G N J F O V E M K T H S P M S N J K H D H T O O P O M T I G L N I P I G V F U H J F N O T R U M P L K H P T K K S V P T S S L O M M P K N R O H Q P W V Y I U V Q M W \ L G U O Z L P L Z Q L L O T K Q P J Q L Q V N U H L Q N O M F H N O M T Q N N Q G L U S K O P R L O J S R J O N N K M U H Q I U [ K T P K T J M W L K R H M K P K G Q K N J M Q Q Q V K \ M T T L R N I J L Z X U I I Q R S I L L J V M L L O P N U Z O E L Q V F Q E Z N S F Q O U L K H P Q N M I S H J R N I L U T ? R ] O R P O T K L D I T P K O L R O S ` T L R K N K K W S P L L S J U Y T E L N H O L K H R J @ L K M J U I Q P T I P P P T M Y V R R R J L O U K M \ R N T S Q M Z K H R P L S P K K O J Q G R O Q E O J R M O M N M S G T M C O Q V M K K W R S L H N S F Q O P Q S K I L M Q T T L S W G [ M P O L K L B R V R M R U P O Q K L R U O Q I L Q T M P M L J S M Q S U U M K P W L I P X M R L M X T Q I V E [ W L R W V S Q L S T V O M W N S R F U J M N P G P M R M P T L U L D K O N R R H U O U O K O R U W N M S N R Q U M W N W P I P E A L T X K T U S H K Q O P U M S T O D J P L I I H O O W M M Q R V J P N J E L P P K Q J N N Q F N P M O N P N Q T O M N S H J N V U E X I U R S P O S N R H H I K L T V T O F S N P V M I J T R S I I P U R M P O R L J K O R P X R P J Q W N N N N M O N Z E Q Z T O U L P P L M E Q G V R O M N K E O N S T I G M L V K U L P W R U L G P S Q E Q O P S O O S K R W L G I L R D J T L P N V F O L K O U O K ] Q P L V I N N Q O Y S Q K S P O S M V \ S O N V L S Z Q L I O D H G Q P Y F T M K E T Q J P N M P K G O M P S J G T S M S O X K R J J G M M P I J K J [ Q L M K G \ M K J M O S Q M M M P O J R N Q J E L H N N E N P R K L O Q O N O L K P Q Y T O J H P R J U J P F \ N M Q K I W F R P T N P S J S P J P N Q L R I Q L J S H F T W S T U N L L J T R Q S O M M U W R P U R N L R L R O T S M _ P M S O P U S J S U R V Q R R O M L P L S K S M B O T P L X U G I M J I M K U E R N W Q I M U J T L R O R G J F N P O T K S W O K O J V Q M Q W T G G P H M U V I U R S O N Q Q N H L L L R I Q O W L M N P W U F J R H S P N I F V N S O S R P F U L I M L W T O K S K J D H M N O Q O L O N L K H K P L V M N J M U K Q T [ P I R S a X L ] O S M J O S Q O N L N M K T I K N N V R Q M S O M V T J X P K O T L O Q K L I N N R Q V T T H N R N S L E U O S P Q J R S L P S O D K J G K X Z I O V P S P U F O T Q N S I R P M S S [ M P M W N T C P Q K C Q W M O S S I I Z J N Q L N H O O N S U J L V M N P K R R P T I J M O I O N X K I L I N O U S G P Y L O J F L J Q R N P P N K M O R O M M R T P T K J N O O O H T Q K M R L L J L M Q [ O Q L S I K H S Q Q T I J R M J V M R M V J I P N K Q J W Q Q O M K T C H Q M P X S K M M L F E I O L V O N V O H U F N J S F O M N I O J J I X W L I O O S P J O L L R P Q Z Q S M M H I Q U S X L P U S L R P S J L O M P G M M O J M M M T P K M Q R T T L R K M P U N P G C O X M Q F S J T M T R O M T L X Q L S _ T N P S Q Q O I T N T J O S R S Q F K M W P Q F H I M W J R P L K S U P U O S Q R F U K T G P O L M H Q Q X U T P I L Q J M J S U R G N U J L X M R V R O Q L Q K Y H W Q A K V K I U T Q H V L O N N S O H Q P K W O N M Y U O Y P V X S H U K J R P N R O I M O L N U X L O Q Q P Q N M J M Q L N N O P M K M T N V N N M N P M T I N N P X S N V B M I H R I O N V R R J L R O N N Q U R V O W K P F G M M H M K O G N P I L O N J I O M S O K R Q P U Y Z R Z a G X I O J B N M I G J S \ G K N R J M H B L Q K P Q _ L Q H S Q R N N T H N O M P \ K I M S C S M K F N Q P S O L R N W U H M W I Q G S E K U T M S L J R J K N K I L M I K P P E U M Q O S N S M P N N P Q R M I N R L F K P S G K D O O Q Y P M P S K J M M P J M Q R N K W O M M B Y W I L O O P V X S I P T P Q K R m ~!  ~ t [ ] L Q M P L S j p ~ x Q Y R P O I R G J Q M Y M O O O Y L O Q N T L V R J V T U T K T P Q R M Q M K N G M N J L P R R Y U R P V I J O Q G P T J T P P Q I T W X M Z Q R Y L \ X S S Q S P O Q V M S V T K M J D R N E L P J R N Q P N P M I O M T H W I R K S Q H V P U V P L R R L Q I K U L Q K P E M M I G W U q!8#~% #~!P k R M L Q V R \ ~!U!~!Z ~ [ H K O I I U G W U I N T K K H U Q O N M K R T N J M U V K D L S F N L Q U S P L P J O M K K Q L R J E E G X D O K X W L K Q T N R L P K T L I H q ~ ~ ~ j J Q R P I G P V T ` | q N P M O O O N E L B K P M K F O Q N E S O Y Y T X P K Q S X L Q N N L R Z J S M Q M V T N S O L W B U ~#~*V/0*~#q ~ S Q R Q H O q!]#~%*#~!W r R X V H K O Z L P M T M M P B I M P N S N T O O M N O R J R Q R U L O K M S P Y ] \ U U M R Q O S K S R U S R U H Q P I S S N S O G H M Q I H f! "~$ "~!  d J O K K X L Y ~! !~!0 ~ O Q Q N N R S P N S L H L K L ` H P O R m ~! !  | O Q P R U K M O T z ~ ~ U Q L M H G G Q L T S T X! % / 5 .~$~!  U Q J K I S {" % '~% "  ~ U R G T H J J Q Q M T P P R X P U L M L U M D N X J R S R T N O T T O S Q S ~ ~!4!  y [ W O L I Q K Q ] ~ ~ ~ ] P T O R M H O J N U K I Q R W ~"~'i+5( "q ~ Y Q M J S T o!-# $ # !  X T Q R Q O M M N M L M Q U M W W O P y!~$ %u#~!T y K S M P I Q ^ ~!n" !~ ~ \ Z O Y P R L P H I K b ~#~*U/)* #u ~ Y T Q T R R |!g#~%g#~!< z O G L O S S O O P E L J O S S Q M M W Y I N Q K V I R G M W R R S N O U T ~!o$A&9$ !~ } J S N P O > ^ ~!~" !~ ~ ^ P S M V U T W K M Z V S S T ~#~+70{*~#~ ~ Z I N U K R z!~$ %[$ !` { T E H F E G N G W K Q J R Q S V H \ ~#~+x0~+~#~ ~ T J R K R M ~!~$ %~$)!m v R R Q N P K P P N N E m!H#]% #~!6 n S O K K L M R ~!l" !C ~ [ K M K W H S U I H M M U M Q I L R U T U U P P \ I O R U P Q K U S W J N [! $ ,O2~- $7!  Y P Q R N K ~!~$@&~$~!~ ~ P L O D I O M X P O O Q K ] ~"~( +"'~"~ ~ ] S M G H N g!G"~#~# !  m S I P X L M P U S T U S H D Q R Q c! %X0~8C0~%p!  P Z V R M P ~" %~(N& "  ~ U Q L W L O K H Q P K [ k ~!  ~ k V M L M G X U P W m ~ | V Z I Q G J Q M I J I Q V J T I P N J F Q N V Q J S N S H W V R J N N U L R ]!.& 2O:~2~&+!  ] L Q P N W ~"E&%)5& "L ~ M K R L K L G M P H T V N P i! "~$ "~!  r K L P Y S T T ~! !~!  ~ S E X P L T K P E R K J N P L T L P V ~#~+~07+L#~ ~ I Y T ] V Q s!~$ %~$5!9 t P S O I R M V J M S M J Q K Y T N I R R P T T O R B O G V N K O R M Q N O R U P R K Q S R L J G M S P K O P P I U Q V T S T R M K L N N! $9,_2 ,~$*!  W Q U Q Q P |!~$~&P$~!~ x R R P C S Q T M I S W V U P S ` ~!  ~ o N O O Q C [ L P U w q f X S M W Q T T L V M P P U F L Q R H Q S ~!s$ %.#~!t } N R T M P V S ~!k" !] ~ \ W N T O K T I M S J U O R O R T E U J P L N W S I Q C T U L U P R I Y S P U U O X R V I T J L L I ^ M R M N V J U D O N M S S P R S Q R ~!~$E&,$V!~ v T Y K E L F [ ~!~")!~ ~ [ T T V P U K M E I T F Q U V P F O \ Z J J S L T L S I M O S Q U L N Q R S W N P Y K H T H N S M U M M E Y h! !  ~ v Y U V L S L O Q h t ~ o X U Q G _ E O G N G Q V X R Y Q K K U L R Q U M L I N I R M L P U U J I P J N N P S F S O J R Q M V O N T K W M M J M S Z O S L R I T K U M R z! !#!  w U P H N M L Q G d } ~ ~ _ U P N @ V G R M W H Q J I K J N O P K M N L I N O B F U M M P K O U Y T N R P M K N O Q S Q U T L V P I P M L R X U Q W M P V I S K Q U K W O T I R R H M P J N O Q J Q U L J D T Q L R J T O F N K S Q W U P F J P O D M Q Q J P H I P P P J G S K H T T H Q R O Q [ Q N J G L P O M R O P K S [ c N F Q S O M M Q M Q X T U R K M M R S Q Q T R T K L K F M Z L O H J L Q G R M S N I Q G U S P L L O L P Q N M L J O M Q M R Q L P O X H Q T J P K L T L V O L R S T I U N R W P L T F U P L Q Z H I M M R N G M K P P T M O M K V K M H T R O Q O J T J M A L F U T S O N M T R K G O V H V I R R N U L K Q Q K Q O V M ] M N Z M G R O S P J K O O J J S K L J S B H U Q S P ` H V Q T O Q K L V T P H N T K G M W J O U I T M K S N M P T X J I M O P N U O O O K M L H W I W Q X W N S N T Q N O R X Q Q U P O W V P P R L N E J U R I H M T K L X H C M O O H S [ M O D I H P L M I M P M S R K L Q E S Y W J R U X K P B F R J M Y R P N S P P M D N U O M U R N K N D Z P S S W L L L H V K O X M P R H N X H H J F O L N Z R N P J R I Q M X R V L M M T P L S O M G H S O V M T T N L M Z M R M W W J I V N J V U X Y O V R K O M M T R J S N P Q Q T L O R U N N U X P K S K O L U W W K O F Q O T R N V T R I Q H E Q Q N R M L I U I R P F L T R T U L L P I K O W R F F C L I Q M S N I T T M E K Q N P R M R T Q P U U F V V N Y U M F Y P Q N D I Q J N I N G R T P L X U M U S M O L Q I [ O Q N W O D M N M Y O W G X D O Z U Q J M M S S M V Z U T N R M P O U H Q V J M Q I L H O O K Q L N N N N N N O Y O T M F K V D K J W L Q Q K M L K L L Q Q P T R Q F I O P T U F Y S C M M I T L O T Y H O P K F L X E O S U U K N K T K J Q L L O N X I L P L M M V R M F H S N D S L Q Q R N L P H P T U G N L K P J W R O P U T K X E U M K L U S Q J H Q Q P T M O P N Q I I M Q E W L U X U P N K O O M O V Q J S U G M R I M W O H Q L N L L P R J U K G T L R S Q ^ @ Y M T H R V H L K R S K F Q R O J Q O R H K Q X S J N R T Q N K N T X Q T J Q Q R K D L Y G S Q M A K M R Q G M Q M L I P T M O T K K S P S M R R S P L R L H N W J N U K Q U H X S N O U P U S K N R L N M R P P S P P S J H R J L S N R H Q T R L J I T Q K M S P L U Q R Q J S N I L J P H H O G S P T N L N S I P L X N O S R K J L W M O L Z P P W I C T O L N N K P M K T W D N P M T N P H K N W K N O N K S Z M Q T B K N S G L O Q M O Q L J P I N O M M F F Q Q S P J K S X P O J Q M M D C I K P T M J R R U F U R V X L J P R M N N S N T S O M Q K Q T K J G N Q T K J R T I R S U ` N M S J N V N R K I U S H G L J G L M G N M L P U N K M Q M Y S Q H P R Q L F W T R I R R N N Q K N S O R O R X T J R K K Q U J Q Q L N P K P P X M S T T Q X P M V N U L V N K P L X L L N Q O R U J O I W U L K M L I Y O ] S P P P N P M J R N O U J Q M M Q G O C T M T K P U R M U L O P O J O Q F N I O L Y W V U P N O P P R M L P I Q L X V R R E N Q V V S L I P S G N R M I X N L O D F O R H R F L R M S M L M T I N C T S P L U W R H N P P W S P N P I W R P T P [ Q L Q Q P P P K Z Q C R E J P K J K R [ M M H J N K E Q G M N M V L N H S M R R M P K P M S R Q M M M L Z T T R U I F Q Q L R N O N N T W U P K T P M J P V M H H T F U T Q M V T S H G L V N O D M J L R R U Z I I M K T G N J N R R R P L L O J E H W N D N I Q I G L L M Q L I N O D M N G U J R U W Q O Q L K Q V G M S L N V N S R N L H N M I R I N L N J P Q R D M M I L I M R I N O J K I P T Q S L N N S \ W P O Q L O O X M N Q L M R W O S K S B Q I T N K Z O T T M M M U Q L N R K M S W K L R Q I E O O J K J S R O Q U J D S X O Q K P L O Q M L T R T H J N P N M H I L U K M N N G G M H W Q O N P S O X O A N Q P O Y P X N R N U Q H M T O T L Q G V K S R I F N T V P O N U N Q P K O J I N R Q W Q N Q N S E V S S Q O S P S R G R T K O K O J V P L M S W N L Q P K R O M Q R T J K L K P N P Q H L U Q X W S T D O Q P X N M L Q F I J K X L Q M S I J G M O V R R V S O G Q P I V V Q W X I R I O O O C O T M I X Z P L K R J G F N P P R R O P T O W Z O O T N N I N I O R G G R O O L J K Q L O P J Y P O R P G T P P P O T X R T L L N K K P M D L E E J P N D O J P G S P O N S N N R K I Q M N P K V P L O P L Q L V U H L R J H V R T H K O I S M O N L M P M L X S H L W M N Q V U E F J L S M H H M S V U K P R P S S S N L J S S K P Q T K R [ V N J L Q M J H I N E K P Q S V S G K K J T J L O N L I I J K O R W I P P T F Y L L J Q R P U T O I P M B K J G K P I T W S T K R X O Q L Y L H X N J N H S G T N P M K T O K T L [ M S N [ O K M O R S J I V R R M R I S P S N N R P M M V M T S G U I N I T O X S N N R I K S N P T P O L J L X N P V T U T N W S R M L F M Y N V J M T R O S M L J R P P Q K S L H U X P L K K H N K R I H Z K N M J J T S Q N N J Q S T K K E P T M C F L U O N H Q T J I S P J N T E H H R M S X F R K K P J E I N X S O H N F N O O U S O M L O W Q I S C R N Q J P S K ? T H Z M O N T O R I W T R Q W O R L I L O P H W L T P O S L O K E D J Y U N S U W T Q J N V P Q Q I K U S N V I P N P N O L L A O O T N U Q R P O R T T K R M J B J L P L K(`%L K L P H V J P T N P E O M U J J R Y P O P N T [ Q N M H L T M R R V O Q M U Q N O R O L V F S R H N V O L R P I Q M E K N F M R K P G F L O N M O W F Q M D H P V B O U M M V T Z Y Y I S N M \ O P L S K O N Y J P P K L L I N R Q L K F W J N Q O I T M N P S Q P M R M M J M M R J S X O O Q P F J O L Q L T M P F L U G$y#G R M T O G J M V I M N H P T T Q S U X P O K H O R P F O M L U I T Q P U O S Q S K S P M U E K K F V O N O M L M Q M Q K U S Q U W G G X K Q N Q R S S O S T N P R M Q R N R Q Q N O V S N L J I T H T P N T M Q Q T A P L R O O T P S L S H H K M R T P M H Q G W N S O I T G R O L L S R N O K P L R C H K N K N G K J N P M L T S ] I N K O U S S G [ M T J K Q F H L M P R J L R O S J U M Q O X I R J V K Q R R O N V K H O P H J Q S N O I S J O I P R I L P O O Q M N R O H V T J H N U M Z G O K I N D L O P P Q V I R J N K M N U O T P H J Q N R N U K O T D N L T I U O V I F N P M M G S M Q V N S G O O R J T H I M C Y Q K G N I N J T H I N L I P S R F P O K ] E O O L L O H V V X Q R O S G F T G L L F [ L N J I T L N N O M M Q Q S T N L Q Q S S N M K S N R O X J O R O U N I U H O S U K J P J K V F I Q Q K H Q L M G H N M I K P K J O P M T D U J J O I I O L N O P N K X N P J O N D Q J R S K S M R N J P N Q N K L O E R S N M J M O O P U S M R W V Q G P N O J O J P O R V N I R Q X L M K O Q S L S K S J L V H P S P F N N J W P O T P O J S U S L F V N M T T P J U J L U F R M J M J L Q S I [ P O R R N H J V S J P N W E K S W Q G O F V P P O K Q T M K L Y U L X O O R I T M P R P J Q H N J T H J U S O Q O M I Z L Q L Q I M N O P M W M L O N H P P S T J O P P M G J K P P M O I O P P E H X P R P V J O U H [ I O S Q N Q Q O K N H K V T M N M E N R V K V R M O T W R I M P O R Q E P N P Y G R L K F N Y K S M K P L Q L O P M P O O J R K W L T Q R N T J L W I G O W M I V Q H J J K [ O M P O P R U R O P Q O Q X O N N R W T T M J L M R I P P Q K L \ F K N R N J G N V T H H I P K J M O I P O U N R P V F P B N O Q W I T T T U K A I R P M Z K Y X N F I L X B K T Q T E N Q U O T N P O O K \ E N M I W K U Y U G R R R K L X L L Y N U G R R P Q M P Y Q P N P H G X V R R S L S M M U P P V X Q M O P F I T P V W E R P M O U I Q I N K V S O R Q I \ M G S Z D W S P J K M U G F P I K J P O T R P K M N K N T L Q W Q U V R V I O O H N Q H P G H O W U N T T U Q I M U L S O U Q K S P R N M Q I L S R M R W R L G N G I K W J E G P L \ L J Q N V T H L J M M X R L R I K W O R O P R K M P Q R K O P S T R M B P M J F L J O O Z V R K T N U U H U R K T M Q Q I N P J Q Q J L R O I T K S R O S N L M N P N V W T O L O O R O B a R P L S L O C H O N O N L T S Y T N O X L K O X N O J R Q T Q L M T O N K K P I R L R P N R P K F Q K V R I R P V Q K N R E W N Y Q M Q Q U N L S N R U N P J L S O J L L K Q N O O N Z M X M \ P L O Q S Q N L Q R V M O R S O Q L S Q R C W W F S U L R M Q T K I Q N Q H R R N M H O O R Q N Q Q M P Q M N M Q R Q N L L G N Q H N G M @ P R V U I S Q U J ] I I J U J P K J J F S G J N O N M M V Z N T J M E P K M S S M M P R S M K S W U M N J O T U [ N Q U W N T O W H T Q P D L J E Q Q I H K M L G L N T P F R W K M S U Q L I W L M P Q S Z U Q S Q M J T S Q L R Q I O N V K R S G Y P T K M S B U P L P L M J L R P M S P J W K W V O R R K N W [ L L T L S S J Q W I L U E M Q J T R N N G M M O S O I G M O Q N K P Y Z N L X L T S Z S K \ R K O G M T U Q L O O P T N Q M O L V P L Q O T [ S J G R Q R V O [ H G Q G S L V L J O D R F ? M V X P U P N Q I Q L Y R T J T R Q U O P V Q Q R T L O O O N N Q H U L X J K U J P P M Q ] R Q Z Q N I O L P L M N Q O K J M W T P U N W P M M M J W H C T P P O M Y L I M L N M N Q K N T U G F O J S O R S T J N N N O L M T H T P L Q M P J O X J O T V I Y P M T P P Q X N Q M L O K O L X A J J M R J U T R K G I P S J S Y f ~ ~ ~ Y S P N E O O P J W c u z ^ M N P S J T L W H G F P P N L M N M G N V N Q R N Q H C V P Q I N G G X X L Z N N I O I X J U I R N Q H N N T O N S O T X M R R M I P L V P H U W P R O M J V P R V Q T R N R P S E L I K R F O M N R V P L P P P S R G O J O T U Q W H K G J H M P M P R N X S S W P L L G Q P G H R N S k! "t#~"y!  c Q O R I L N d ~! !j!  ~ Z R J P O O V O J U U F [ I I G M O H N X Q X S T R K I X O S Y U T Q L U I P W H j ` [ N K I G S X T I M Z L S V U I N J T Q I S P S N V O L K T U W Q X N M O O I M L R K H M T N M L Q X E K L I X P I J I K [ Q E Q T K W U M G N O M N S O P G L W Z O N L W U K O S Q S N W R M N U ~"T'T*w'$"~ ~ Y N O J N L i! "~#~"~!  m Q M G N V G I Q I K O J N K U S Q R K R M R P P O Q N Q F X H P O O J H U O P z ~! !  w P S Q M N N P H T | ~ z W S D I T H I L W N P F R I W m ~ ~ ~ z S U S K a I K V V m ~ w V I U X J K J P K Z V I R A H N S I S T a ` W U L I T O P N V I Q N R W P N T J N L F N J K Q F Q Q R X ~#Y* .~* #~ ~ X O I S Q S y!L#~%Y#~!V | \ L L O L X N J S R Q K R M O O W I P T S X L M O V I P R S G V N O K U K R s!c#~%C#~!K y [ R T U Q O U ~!~" !W ~ ^ G Z X F K G P N Q J I P x! # $B# !  k S R T W L S P ~!C!~!' ~ W O ] Q J T N Q O N O M I I O Z L Y w! !.!  ~ O Q M V B O S \ Y ~ ~ ~ W V V S R N T T P U N H N P L P ~"&';*e'9"f ~ Q O L T U J n! "~#o"W!  ` P O P P O M S N M X P U V J V Q U T I N S S L R P Q Q P T N T L S W P N U R! #~+*/~+ #~ ~ T U I I H V ~!X$ %~#~!~ x T Q M O S V P Q U J R U ~# ) ,x(~#  ~ ] Q I Q M R k!4#C$~#>!% x N F I V L [ K K M H M F N Q L T ~!~$m&@$<!~ ~ L M P K R L [ ~!~"`!~ ~ k J X J O O B P U Z Q U N Q T l! "t#z"~!  l G L S N M A R ~! !V!  ~ G U H M P Q M N K P T H K S L V @ R O N W V N P K J T J T K L Q Q O O L X M S! %#0K7~0<%H!  Y Q R U L R ~" %~( %~"  ~ T T I P N M V H _ J N [! $?,~2V- $+!  ^ L Q J N W ~!~$~&i$~!~ ~ J M G Q P Q I K S B N W V T O Z! $O-k3~-T$o!  d G H D R Q ~!~$~&~$~!~ ~ S M S J M M O K N L R P S K M a ~!  ~ [ P X P E K C F J b f ~ \ X M R T K L U R G [ K S Q H K G S P S M N H S O V P R O M Q G S S N N P O W Q U ~#~+ 0 + #~ ~ [ K Q T L W ~!_#~%~$ ![ ~ [ U L V M M M J V I T U ~"~(U,~) #  ~ V J J M J K e!*# $Q#2!  q T M V Q M H \ M P K T R T N Q c!:&73*<?3Z&n!  X L L V J O ~"d&~)s&~"3 ~ O R P X B J Q E X S W X L I W U O K \ K R M M L Q W U N Q M V L P L I K R M F O Y Q O J K Q M I H M T N H P R N O L P Q R N H R L V M R P N K M v!_$ % $ !j y P J D Q O M Y ~!o" !t ~ a R F T N S U J N F M U U s! # $M# !. i R K N R I Q Z ~!(!~!' ~ U I K R L W T L N W Q T Q T N M T! $Q-u3 -b$~!  _ S W L U K ~!~$~&~$~"  | X W I P Q L K Q X L M P M M Q U M Q O O Q K K I Q P E R Q Q T X O P R I G V I I N L S @ S K P R P I S J K O U I R R M F O M I H U S U ] M U N I S | ~!  ~ x N C P L M P R T Y r ~ ~ _ Q R N N O Z M [ M [ I O O J v ~!  ~ o T L P Q Z K M V c [ ~ t _ Q O U N M M H S M Z R L O M Q I R s!~$~&y$}!~ w T D T O G I e ~!~"]!~ ~ _ L O Z [ J R N Q Q I K K W J V P H Q N [ T N S L I O T S J A P T I J T Q Q J M X K J M L O U S R P F U U A V R T ^ P M G V S L P Q R R N H W P M P P S a Q M K P O I F O Q V M a [ M L P G V L J V H F K O X S W U I S O S N W M K P M O G N L K W E V M M N Q J J I M O S S O S D Q U X W ~ ~!,!  ~ T J H M P L M L ] ~ ~ ~ Y U M O Q O M P P P P O I P Q Q T Q O N Q M C Q P L O L S N N M H O Q K M R G N O Y S G M T Q R S P U S I N M H K M U O Q O D K P P N K P Q I S O K N Q G O V T K K Q M J M L L M K P L Q P R I L H N Q I O N V V S P R J S O R P Q K M T N P K R P P Q N Q J O D N N R K O L T G M Q T I E K N _ a L I K P S G R P O N L P [ Q P L O K N R S M H I Q S R V J U N ] C W ` S U L D Z Q N I N L M G N L J Z Q V T O N K N R K N X P N K L R W G O L S P K R X Q P P O Q J R M S K \ H M N P P L G O H O J Q O P J Z V R P N M T M R R [ L E V N M K U J Q T U U I L S Q O U N R V Q I K I Q P L R N K O M N W V L K N L J T L N O M X T P J Q K M I E E X Q \ R P L O K T M N R Q U Y H T P M K K P E L S I R O J Q Q M Q K E R B J M N J V L J L K Q H N N M L G M U J O V P O Q Q L Q W M S O C U W T Y I G X T U X L P I W S F Q H N U D Q M R X T O J J S R P S O O E O R Q T H P K R B P O R T J O W Q O R O J X T H L R S V O L R G H O H P O L K Q Q C N P M Q S M R N Q K T O K U X N V V R H O R N Q L O P T R P O L M V Z P D R K T O R S O M J R T N S R W L T L K V M S K E O H P Q N N M M N Q S T P N N @ V M L P L L N U H B R K P R U I O O Q P Q J Q R H H H O G J O M K R O M R H M L I J N M R N Q O S Q N W P X W Q I U L H Q Q K T J G Q U J R Q U L S P B I L Q N Q N J P L M U U S K P G P I H I V C S H O K N O R P L L N N V L W H L R Q V K P S R O K R Q M J J N Q A H H I R Q O N G I D R J W Q P L G L R H K L L R O I I R M I O R F N P O S K L N H H @ U M M K J O S K W R U S P U T N L O L P T J N M Z D O S S A L P M K J U S P F K P J G M Q K T G G P B H S L S G K S N K K S T S R K R U K F J O Q R U M E R V Q T S H Q M I O M O K J J R R M U H K T S I H T L Q R Q N M I P L ` Q J K R H J [ R Q K F R M O X Y P P T K N N M K J U N L W L Q V O Q L J Q R M Q T Z M I P M D C X R Q J S J J I T O N T V O O L K I P D M M G P U V K K R A S O R L P N U S L M M S V S G T H Y J G D P I T O G D U V M J U R T P I G I R L S M P H M P J J O S K Z G Y V S W J P R R M N N S N N Y W M V J U M O V N M M K W G N Q J M Q U Q P K U O M O I L [ N N W R R X M R K U U O W K S O N F G R P R J P R U G X Q R N S R K S Q P R N I I G K I R M R \ K J N J J X S S U O T O Y Q Q J P O P Q O X B J [ L O O N R P Q M O W J E N M G P M K P Q P J Q U L Q T E P L S H N M O K N W P N S M H N R [ N S O P X O Q F J O P U S O N M R R O W N L T M M S ? J L Q L M [ R K S M Z L P K N Q R J M J P N T K N P P L O P I O Q V K G K O M K K N O J R Q K O S V R M L Q S T L H F X O L U S W R I O L U U Q Q R E K G O [ I N R M Q L V Q P Q L T W I O R Q D Y J R P P Y Q Q J P V M P Q M M Y R K T Y S R P N T R Q W K N P J K Y L O N H M I P K N K M L T ? L Z M T U R Z H P S I G X L Q V W M M L Q E K N M V U T R R Y L Q Q K T L M S M P V M Q U K P U M E O L W M U P O J P M R X X K @ K Q L P O W M U R P O T O V K X N K H U N P Z N J W X I P L I O M P K L L W K U R Q J P D L O N H O S D S P Q M Q K L V W I H L P L K \ N P U L Z U L C R O I M N S M O V S H L R O Q K L Q O R L Q L J L R M [ P S K J Q F M P R L L V M L T N J M U \ L Q L T J I Q K V S N G P R F V O R I K E Q Y P H S O Q U N O G M N V U V T S L G K L O P Q M H C W K O L P U J S H O T Q N G Q S F N W J Y U O J I P F Q Q Q S X Q Y > F K O L N V L M H L M S L W Q M Q T N K N S M G N M K L V R U L J I S Q L U H U L J I T M N T B I R J L P M X W W J T P M N M S F O X Q L P P H Q L P J S I K M V N J K O N L P M Q L L C S T O L N D X E I R T R Q K L L O I N S W L J Y J N O N N O G L R I W R R J L L S R L S W N J L M L C O T Q L Y J K J G R N R P T N M N G J F Q Q M V Q J P K V J G P Q O R M L N N R Q U G M P L O I E R P K P M I K V L K O G T V Z V P R J S H J R L S M O L H O Q J U O U H N K N S P R O V K Y P H R Q V T H [ H Q Q X P G J I J H P J N Q K O M Y H Q N V J Q ] Q R K V R S O G P F U R R O K O P J L E H V N H Q K O I W P M G L Q N M S X M M L L J M T R L U I O N K P R L M J W M O T L P I Y O T G K H N Q F L T X P J O N F P N O U O M Q K Z T V L L T O W P H T H I L J J O N L Q R P U U M R M B N M P G V J H K M L Q N R H T I Y B S I G V R M W Q A Q S R U S E Q W P F S Q I V R Q V V I Q T K W M R O K V R N C S N U H H P O U V N I T T O J M O Q S S S U R N T U P O N S D R L N H M J J W L E R O L R F L K J I M U K V J S N M H N R D X M J O U U F S V R J O R L O Q T P P V J X Q N P M P N Q I U Q V S M P R T M O W U K Y Q O L M L K H Z X P G [ M V N Q J O T L H J X O U K V P N N O S N L Q O R P Q P U W P M Q O M L U I T L Q O O K P I U T N P M M S Q S N T R I N S N N K \ Q O Q J O [ V J J U T L Y K S U H L K J L O U S Q C O P P O U \ R M L L J S S P P M O O Q I O O V D P \ P X W V S Q P V G N Q S U M I W M H D D P T M M N Q L R R T U S L O N O J J M L M Q R K O L K S O P N R W P P K J S Y J U H F K J P L U R J T J U T R S O L P O V R K N H T T Q Q M Y K M W J P U R P Q I N P W V Q L T Y F O F V I J N O J O J F O P S Y R Q Q P W Q M N M S Q M X J O R J T J S M O N H S H Q L Q I N F X L M K H L I B P U Q H O N V G K K P P R T U V H L E L U U I N H J N Q N M H M S J V T F V W R T Q Q U R O U P @ R M Q P S R V L H R R I S O Q M H J Q J V P T N O P H Y J G K O K _ U U L L N W G R W N O M S J H V R R I T K K X U I K O S I N E M N R Y L W H V C O O P K S H J W Q E R M N L U N K P P K T L O J L M C Q V T P Q M J P H P V R Q R J F K O Z S D U V K M K T Q Q R M C G T S M O V U I N P L U O S F Q M U I S P O L J H O P O I P W X S T T O Q K I M R I I S G M R S J N T S Q Y Q N T T O N V L N P H T L N R V J L L Q L X H X Q J P P S R K R V T T S Q Q P N T U O M P J K J J T K C E ^ O P Q U M M S P S L Q O U G G R T N Q I N Q P L J P S R S N G S W K T T A I O T V U R M F T P K Z N W N L J V R O M J H S S U ^ F V R Y M M N T R M P S L P Q O T H Q R E M L O X N T N N T B S T G U Q Y N O T U O O G J O M L L M P O O H M I R O N K L Q N P Y N S N N M M F J R O N J P J Q T J P M O Q M Q L K W G O N F P L N M J M N U J P Q M N R F E O Q X N O O P O G O H N K M U X L J S M F P T Y L M L K K M N E N I P Q Q U O N R S J P U G S G Q T S N M S T I S G S R L R P E S J G I T P Q W L R U N O M K P X L O V T S I V Z X N T K O G G N I S H L N L Q T K P U M T T P R X J S E V K K N T P L Q H P R O L G G N T O R I J K P J R D I O L D J U R I U Q L O S K R T J U P K Q R H(p%M K W M O P M I O Q O I I Q N S H P M J I M I Q O S P O K W B N K I M Q T G N X O P X M S P N T [ O M L Q N P J Y M H G Q N C L G N Q J Q M P L Q O T Q N O Q O O P V K P M L G M N R S N D G P O L Q S W U Q T Q R X L Q O V N R N O H R P Q W F I N R N P N O ^ T K V K U Q V N O S R P X G K N Y Y P X K Q I S G S L L M I$7#b P P O K W Q J R Q J N Q U H P S U N O S O R N U H H S S T P S P P O R Q J X Y N N U D R V S N Q H L G N E T S ] X S R K N M O V N U K V L L J U U L C T I Z P Q K M N L Q W V S U G( %: T V R G N S N L Q R R N N S K Q Y N Q L V J L M J O N N U E P R C K N F K J O Q F M O T S = R R I H Q R U H J Z T M J O M P L N K L Q N S I T T O N Q S U S L G M U M G H N W [ K O S D U P J H T S M Y L V S M ` Z N L P O L N T P V O R J R P O R K S N M N Q L Q I L P K I L T K P G O R L J G < R W I T N O Q L I K N N$P#  K M N N P M H Q M T N I L O N N M H [ T E S M L R M T R S J T U O F O J Q L I O Q T E M R O V M O Q V S O B M V M U J O I J V H M P M H O F W P G L D P J M P Q J T Q K K H N W P S M T H L V K M R H P T G ] I N K Q H S P H J R T M M F F O U H S G L P K O K P T O Y T L J N K P Q O W L L S K G Y N Q S O R N O X \ J J O M N O R H O P Q N Z T P L O U M N M P P P J M I H E T M M K R Q Z O L K L K I M I O H M H Y M O V T J R P E T X Z R K O L L M Q P D M K O J J Y O O P H F N L P H K L F P K O E L K K I T O P F N R Q Q I L H K X W I K T N U J J M R N S S E Y T Z K E J Q H X R [ O P Q M L S N K T V Q Z L S P G B M T M Q I N M I V U R I U A S B Q L R R Y T L N N N L K V L S M D T N L P L ] L L O O S G Q Y M Q U L N K T Q N Q N N K N J O Q S U L S R R G V F O K T M \ O M N S J L P R P H ^ R K L O M Q N T N S Q O S N N O T O O V O U Z P G H I I S N R P H V M J J Y P S L O Q W U T P W S P ] I D Q O P T R K I O V K O W P G S Q Q U T Q I M T C ] M F Q L R N Q P Y P J Y W L [ S S N O R N G D J O W W O O U F W N M T Q N R Q G X N Q R S L Q O K J S N M P S Q X O M J S O Q P P O K O Y N T O Q H G R Y Q K ^ N N C S P Y M T P Q T H P Z Q K F O R X H Y H O M T F B K H R U O Q Q H P G G Q K N U K L O O O P W S L N P U U E W J P Q K P N R U J U O T P J M M N M Z P K S J N R O P V K X I W N S O R N H X R S U O K D M R M G S O K P B T I P R T N J X R N T O K S T N M I L J T S S S K X F R O K K R R W U C L R M T V L J I W T L Q J I Q Q K \ D E T C I O Q R K M H X Y H U I J K I J L Q I R S K O I T O S P P V L H Q F O K E P I N V V K M L X J M G P F W N M O T V V S M M I K O R N S W R I S P P V N R N K T N K Q O O P L R N T N I N W Q D Q G N N I W Y Q L N Q N P N I C P [ M M N P Q Q O S M P S O L O T N X L F L S N Q J R P Q P T S L Q R Q L P P A G I P Y W L R N J H G G S M J N R L N S T Q T N S K M P J V X J S K X J T E J K K T U O L N P M O O P V J H K U T K L Q O R N I Q Q L O M S L U V N P J L M N U T [ O Q O N M V S I O N O X H T R V A M S U L O U W R R P N R H Q L V I [ Q Q H R S R M J N U S U [ N Q K M M G S Q V P L X R S J O O H K S M P R T I V N G N M O H R S H W R Q G J S Q V I I P K S N P P M J K Q G R N Q H O O N N V I N U N R H T P N V T L L O F N M Q Y H R J H Q U I V O N T L L K V L R Q L K S M X S T P N T Q V M P K N E L P M Q N Q L M T N S O M P R H Q O U Q S L M L T R P L R T O E R Q L P W Y J [ N O O K K O R X D P V N U M X P S S T Z S T R K P W M L P O O Q N N S I W ^ Q J R P J H L P Q S R V L P H Q I K K J W U P N L S F P S U Q T U T K G E N M P T U ` V K K L L N V K T L O J V V O H N M S Q T T R Q P H W K P N I R N K K L H I K P M Q N K Q H J K Q [ L T L T M P K R U K R P P C P G T S X N D O J K N P R D L N K K K J R M Q O M O N K U N I P R C M L M K K P S H K J ] P S R O P M Y P J N U J M T Q M O M N N H N P H T \ N O M U O J I R O S B F U I K U S M P X P K N H U M L O M M R Q P L V U S F M K L P I K K T J K V O W Q M S V R R N P H S P O H U U N J D X L V O O M F N O G F G R M E Q O G M P W L J N V J R O P O M J W Q N X R Y V I U W P M S Q H M P S S O S S T N N R P P U Q N K M P P L O R F M H M S M H M Q P O O O O J O L O P H N R Y K G R O J Z I R O U P U Y Z S M R H F L D L U J F T Q L S Z H U U M Y O Q Z R Z R F P U U T K N L R J P S V P M H O S R L G W I O P N S H U Q L P T K K A G P M N R N K F K L K Q N R Q O M Q K T W T R I P Q O J J X L K H K I Q R R Q N N N P J W K Q T Y E J Q P P M R P K S J V I M Q N O J O M X L N P J O S Y Q Q N Y N D Q S P L U T W Z M V M T L M S H Q Q R N P S L R H N Q T J P R L R N P P P Q O I N M P O M J P T S U I U O J S K P D N S N R K G Q H N M \ Q M G P T V R R N M N I \ S K I P L N D P L P X P I G K H J N X P D L P R L P Q N J N L J X Q Y H O T T S L Q L P L H O Q W L M K I P T R K J M O O F K G K J Q K U H B N S H I M U U R N M S N L M J R K Q I D K Q M S U L L L V M U U I P R M J [ N P N Q R J L K N U K O M K N O O K U K O M N T N Q Z N L R M J U W M O N M N V X K P M N O V E Q N V K K S Q O T S U O I S L D R W M Z P W N M H Q S J W T V L N P G S T O O M S X Y Q L H R Q U U M O M O M S N P N T R O J O G M M S P L Z T O T R N Z R S X F R I S A N X S M X M S K D P M P S J N K [ P H G P V U M S J I G W L S M S D I O M U Q N S T S J U P W W I J O P J N N P S L V O S S P I S M R Z P N J T Z R I P R N L M N Q O I P G N M O F S P G S M D U J I H Q M T R K H K S X H F N I N E M N L X R U M W V N O K P T L J N X J M J P K L Q F P S N R O N P Q P V N Q R S X M L S W N N V I F I V L K _ Z T I M M S I N W V H S K W P Y I L M W I I N J Q S W L N V M O N O W C N V K V E K K I G P X E S H U P Y M L K P Q H P J U M W R J Q M U L T R S F O F N G M S I R M R R N P N Q I N F H P P I T N Q O S G T P X Q M S J R L W J T N E Q X Q M K U L N L J H V L Q P N I S S R W M I W N R N T L W W H V N L T U O P Q N S P D Q Q T O K Q Z T S L Q K V U S R L X S U U W Z c Y G ] O L N R J L Q N O S O J X R O R L N O R O G H P W K R M M Q S I K L K G U P N Q Q M S K Q J R X I P T N M R M W H Q E S U M K M R P Q M V Y K I N Q N P J O U U M X M V O O V L ] N H L K L G O X T U T O M P D Q R J R P N Q N K R N H N Q F P V Q M T W S C Q L V O K N V M L K H P P Q S U K S D X J R I O H G \ ~! !'!  ~ [ Q M I L U Q I \ ~ ~ ~ _ S K L S L I S R Q Q N N Q E R P K V Y R S N Q L U C L K Q R R M I T N L H K L V Q R J R T O N N P R E J O K P N R L R R F U W Q M J K G M L X P V E K O T T ] H S Q N R V V K N S K L O S P J O R T L T I N N S T O Q X K S Q T Q N L R G L J O M M H M L T K W N V L R G W K M R G N Q X ~!~$r&[$x!~ ~ V X V F X R a ~!~"d!~ ~ q N J M N P I W P D R U V Q U Z ~! !-!  ~ O J W D R T D J b ~ ~ ~ W M G M Q X P M I F J Y O S N W V T I P O H Q U D M Y Q R F O N O S W J G N M Q J P N Q L H K O L L M O P L N N P L C R N O P O Y R X R R J I U O N L M K G U W T S J N M R T W F L G N L I T P N J S K R O P F P P E V! $~- 3F- $~!  X M P M V L ~!~$~&~$~!~ ~ U O O R S G N M X R R R M L x!~$o&b$~!~ n W S O J R N ^ ~!~"^!~ ~ a Q N J K M N R [ W L P M N P R P W M K L K O J P L I U U Q O Q N W N J J X W P G M N J N P O U Q O W R Q f P N T R K P X G T O N Z T R Q M X P K L I M Z R O J S N L C G Q J N O M O I P C U E R M F K [ S N Y V Q Y!@&:4 <?3m&G!= ` R Q H I ] ~"o&~)x&~"M ~ U Q N S Q M R R M O S P S X! $j-l3~-P$i!  ^ V S N R Q x!~$~&~$z!~ n X R O U K R O L Q N K V U N U \ V S E K J J M @ F W N S [ W T S W U T W Q U U S N R J M F M Q J U s ~!  ~ t M S K B Q T M O X s ~ ~ a Z N K O O I L O U F I M B N K R F R F Y O O W V R R O M O N Y ` L D G O G K P! $~-E3--?$S!  T X I X P J ~!~$r&~$t!~ ~ Y I Q I T A [ W U M U V O Z! &u3w= 3~&A!  a M R M O O ~"`&~)~&~"\ ~ L T T R P J R R Y J N N S f ~!  ~ o X Q N O Q Q N R \ a z q Y M O R F L Q A N M I L R D Q P P N w!N#~$~#~!N s T P C Q Q V Z ~!~" !Q ~ d O N O P R V Z T L O R J M O Q N M Q T T M W T X T N G Q O L Q V P Q J N M S t!~$N&P$o!~ } O J G P N L X ~!~"P!~ ~ a R L K O T N S V L S N T T T! $~-p3~-q$z!  _ U M K L [ {!~$~&~$z!~ ~ T O L J W P T H O Q J R o! "~$2# !  q M M N U Q M W ~!)!~!6 ~ Q P J R L O Q M S M T R P S H O T ~#~*~/~+6#~ ~ [ P Q Y T M m!t#~%~#~!e ~ X T P P J Q T N O M P R U E S F X N R J N G E N R R Q ] E M P I S O I M Y Q V q! !0!  ~ Y L O R R J O D \ x ~ ~ ` S U Q D P U S R O F R I T P J b!~$~&l$T!~ ~ Z I S O Y V Y ~!~"6!~ ~ Z O T T O L I H P Q Q I X ~"~(~,'(E#  ~ O S L N J T j! # $h# !, i J Q N N I b U S R P S F J S N ^! % /c7 /~%(!  J W O J U N ~" %~'~%O"  ~ ] Q N O F T Y J Q S H J P R O O O M J V J N J K L Q G C J S T M Q S Q P Q P M Q S ] ^ U O G G P M P R Z P O Z W L M X S I [ P N J P G J M I M J Q ~! !F!  ~ ] U I Q J M S R c ~ ~ w \ Z U N N N F W O S J M U \! $!,,2#, $ !  S I H O I M s!o$~&4$~!x w T W P H X J E L Q K Q H T C S U! #~*~/ *~#t!  W P W Q K V w!K#~%5$ !X ~ U I K W J Q R K O I K V K U O F P F L T K U L T R J U O I T L P Q X A Y J O M I P M L N I O P P N N X L J N O K Q Q M W U W K I O S S M J N S X K X b X Y K P M Y P J M S N N K V ^ Y G J S E V Q T U T Q W U O ~# (c,~([#$ ~ W E E T G P g!;# $a# !  l N R O N Q P L M R P M S P J O N q!P#z%D#m!` s U P M M J R i ~!n!~!_ ~ Y P U P S O S W F V Q T P I I H K T R L N N Q K S K P T Q O L R I N Q L J K P L N N T I R I S I P R R R P O I P I L J Q I L P H Q Y V F N H L Q T M H J V W I M L Q I K E E W M K T O R M L C R G Y M S W N S P P x! # $*# !, c Q T L G L K X ~!2!w!# ~ a M S U T I F O L M M Z O S P P O T ^ ~!  ~ ~ J O Q N Y Q U P a { ~ m ^ N L S [ O I Q P N H P L L F V T F G P Q T Y O I W J M O Y S O M O S D M O D O R R M P O V I K M N Q M P Q H T N I J B K X N R T M E P \ P E S O Q R J S Q O Q E O Y I J O O T O L Q K G P P K S N M M S Q U T L N M h ~!  ~ b P U O Z M R J U [ l q h c W I M D L L V I P L S T R L N I P O U Z T Y M L N I K M T L P H V M X O F G H N Q O R ^ J Q L O N Q M I D M O E U K T M ] F O X N Q O S N O O I U E N B N P N O O F K X T P K D E U O X T W M N M W E O I O L O Q Q E O Y Q M M L O I V M R L I Q S H E T W N @ K S M O R S N L Q T K T U M R W V V U ] N Q M R M M R N [ U G G T R Q V R P L L W K Z J P V M G D J R O N S O R K T P N T Z S M Q O D L N K U Y P N U O [ P P E J P U W H O P S Y U P N H Q Q I S N T M S J P O S I P S S T R P N N D N N V C H S M Q P O I U O P N U W G S N W S M J R L O N G V I W S O Q C K T M O Q P M P R N I Q Q R J I T I R J O O W P S M N U V P K K V R R Z I R L L \ O M F M O I E N G R S Q U N Z Q F P E M U L L K ] R P O R L M M I P Q X I X I P N L Q N ] Q ^ M W N R C P P L Q D K H N O R Y N S C R N [ J P R F N I U R M V R K K J N N P P M P P N P S J M J G P G T F T P V S O I P Q K S T Z P O N T L P Y Q P S I R R U J D V O O N F G Q K O Q N H H K S L O Q N O K O T R T P N Q Q J K S N P M I N R Y I P P M N M K N V O I D [ L N O M I S P Q I O J Q [ T U P P Q Q W P N R M Q L J T V Z O O V P K J K Q V J T V K O X V T N E I L O M X Q O N M P V M M O P R V K O W Q S X I Q J E M V T Q J N > S H N J S N N P K L V L Q V J J L S R P V O P J P F L T R S T V D T K [ N M [ T W T R S O Q U R J R N P G D K K N L T S U E M P G K N R Q Q W [ K M N Q T N M O T O P P L O J L X P Y M G S V V M N N N U H N S H W K U S M I K @ P O R K U P P R P O H I S E N N G R U R M T J Q G O S P H L Q S V M N S O G D G O U S Q L M J P Q T Y R N I U Q I W S M M T M Q I \ K O I I M S O M I X J S K L M N L P P K L U R H W P N O N K Q Q O O O F K J O E R R Q N M T N L X W N P N O K K L O O M U N Q U R T L J Q L L R Q S R U J S T K P R R G H T J R N P X M T T M L N P F U C L W V J J T S Q C H W N O M M O K T V N G S V J Y R I P I J G U U S T E Q U Q R P T Q N J I O J P Q L N S T S S G P W P P F I J R P X Q Q W K K R H [ M Q P K S Z I Q L U M M H P I ] P M Q N M H M O J R G H K T K M O K Y O P O L S S G S M L K J M K K I U I N N P T J T Y P O R M M O U H W H P I S P H F V S X N P M S P M M T O U T N N M O L O M O O K T M D O J T U V Q E J H P T F Q S M L R M X Q L O H O J H S L O H M P H N T S T L R R K U E _ H I N O O Z O V H P V E S E Z S P R O I O M S W N B K V N V K L J P U U K Y H N M E V G Q J M Z I U I S J S W S E M L V P S K T L N N R J Q Q U K Y K R V B L K R P R K ` S M O V H K J O S R O N J R P K J G P G K N T R D O R Q Q Q L C E G E O N J R ] V U L I K _ M X Q R Z F T J [ Q N I P Q I V W O R T N L K M U N T J T L V M G N K F Q V L U S K P K R R F [ O S S G T R G P P N H I P N H P R Q K R Q O M O T O P K M K Q O T \ Q P P G O R N T P M Q L K K T T K T T K W P K J N H H I P O T J S I I P N O Q L O T Z J Q K R V M N L J H R O J M O P L M N H O F Y T T J G U P M E U J N R L U I L N M N X Y T Q P L P N V [ J L L L O O W O N H M J N U M N K G J U M K R K E Q P R K X R R S S N O X K J Q S H L P G Q P O N N U W R T N O R P S W U T I N S P I R Q J O H L P O R N I F L \ Q P R G R L J M P J M N O S P O V W H U M O M M L P V J S V V N R H N Z S K M Y Y E O K M M L P M D O Q M E I B O P D K U F J C M Q G L I M Q R S U Q S Y L M T N I Q I H L M X J J I K U N Q M F N U M U N J U Z U I K W J O U G H R U S U N Z L N N R T K S A T J N M K L M P M N R K R P Q L Q K O U J N \ ? V Y W J S K K J L T K V O X O Q J O V [ E O J F H G E H S M S D O N M I M O M K M N Q R N K A N L L Y O C R O T M K K K L K V U V M R I O P Q L O Y P X X O N Q P L O J Q L W S G T a L O K S X Q K R P S K J O K N R O [ K R I O G W Q V W N O E J I G R K \ I I S R T U O P P P G O P X L K T O H P Q N V N I J W L S S P X Q O D W T B N K K L L O J L P H I R Q N X M H D I M N U [ E V P U M K I H P P L P N V T J V I H T Q D U M I R H R N H J L S X N Q J R H U R Q K X X O F P Q I P Q I N H P J P N O O J O U Q O R N I N P D J G R E J G V N V Q N O O T M W H L M R F I N L D G Q N E O E Q J S O Q M R T R J R N [ R J M S M O M N G P L L Q Q L R Z M Q N L R G M S Q M P M Z N Y H L K T M R L L J Q T M P M Q R I P R H R P N S M N N H J L K T L L Q Q F S R R K M N P H O J G K N H D C T I J K N M P O S R P G E N R L Q Q O G N W D N X H I V N J J W M M P L J U J I S T T L I S Q R O M N S D P U O Q P R K T L K R Q J O O H V L S J I P P W J P Q K Q _ O R N F K N R P J Z K U U R L K N U S L L M T T R U N B M Q Q M R T K K U R P O T O I R Q S Q K R U O K M R O R P Q M G M U W L P L T U J R M S Q O T O R L K K M O O O Q P W O M P M O L O N K T M C T H O U M O N Y K J O H R E O I M K K W K N N H L H W I N W W I E O M O U H P J L O U P J Q V Q K H C O M T O L N M Z Q H O O P T I U V O G V V S M N I T P P Q O N O R Q K N [ W T R E W Q O L F P I M N O J R M S R K \ O H R L N S E O R S W P R P R R S O K K X O J L M U Q F J S M U P P H [ Q M G J Q R O S T I R S M H K E M M O N G a O M P M N V R T K U O H P M R S O M H S K J O I T N S P S I R Q I R K M K Z J J Q S O O X R S D O Q O N K M N Q O L L M O L O O T N T V P X Q W M T R _ R M P W S Q R O W W U Q N R L N G T G H K M K H T P R Q L S Q U P U R L F L F L Q N L M G K F S L R Q V R P P Q Q K V L U O Q E L I N Q Y M R L U V T I F I I L V N L M X N T K K U L Y G Q S J Q O N O Q K Q R J J K R J R H S J R F Q T K P I L R J M L M P Q R O T P S G M P D Q S O S O P N S K S R S H O E E U U Q U N L R N I M C H H P P K E U M L K L K K O P O N O G O W P T I R R H L T R L I Q K K N P P V Z U X P S O T N G V M N L V M N I P G J T T Q I J F S H L K G S W G U M Q I R R P F K N I U Q U O R M G H R Q G M Y V W I G R O P X N T F J F L V J O J N N N L W P R I G G N I T R T P C N Q I U M G J W N D M V T S L O L N T T J J R O I V S L V M H Q K P N U L L G K P Q W W K M L H R R S X U P V K V L H M T M J O L R L N H P T T F N P O L P K Q G V L I I V J O O J J N R S Q F M T M O Q N I T Q M O Q L I R O L O J S U H X M M L Q J J J P P R W G L O T H V L E M M W Q L T O F O P M Z U H G T M O R G Q \ L S N N H Z O L L I Q N R V R R G N J G J T N Q H R K M \ X M R U R L