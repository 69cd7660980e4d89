SIMPLE  =                    T                                                  BITPIX  =                   16                                                  NAXIS   =                    2                                                  NAXIS1  =                   96                                                  NAXIS2  =                   72                                                  EXPTIME =                   60                                                  DATE-OBS= '2027-01-06T21:06:30'                                                 END                                                                                                                                                                                                                                                                                                                                                                                                                                                                                                                                                                                                                                                                                                                                                                                                                                                                                                                                                                                                                                                                                                                                                                                                                                                                                                                                                                                                                                                                                                                                                                                                                                                                                                                                                                                                                                                                                                                                                                                                                                                                                                                                                                                                                                                                                                                                                                                                              P U G K L Z Y W L N G T N O O O S Q R V R N N R M R J R K M K Q R R X T L N P K F R L L I U M U Y W Z K L M O Z P I I M F Q ? P S L S G D U Q M O X O E O O Q R O M U P O N K R H W O N S P X N P K O L P R L N X O T V R S ? G U L V Q L K R R Y M Q O N I Q P V J L N M P P N H O S C I T T M N U R S X R U H N R N P E J N P P X H O U O G L I \ Q N K W R K L I T M L X P J [ V N N P K M Q P L K V V P N O U P O P J N O T V P R T G P K S M U T P R T Y V L P G H J S M S T H M Q L M V J M Q S O N P S Y N T G T L O R M B T N M V I S T J N G P I M R K M F H M L M L H L M K X M M D N X Q R N Q J P L Q N S E Q Q P G N T L Q Q J P R N U N N W Q P Q D N P S R T P J S O T K H T G J B P J G L Q M N K R F K C S W R O R P M I M N K P N P D O Q M U G M K N T K R V O K J U V M F Q P Q I Q R M O O > D H M K M O V V G T J J T N T N M L V R I E P L O N I N H O R N F T R T M L M K F N Z O O P W L N R S G W O Q M M M Z P U T M P U O U N Q J R P M O W W L N L O J W T L S M K H Q Y O G I Q P L S Q [ O K K L M N P [ F V T Q T K C N S Q O P L R J L I J O J R S E S V L N P M O L S Q O J V H O M O N N L R M Q S M Q H O O N X P I X N V N H K N Q K N L Q U M N M P K H K [ S K N G M Z N P V P U O S K L Q O P T O M S W E R J R V T E G R M O M U U U S W K N O T R S K K K L G J T K M W R Q L M V W R P I S K Q K K R L T Q K K W T Q J P M N D [ W T N G R U H M K Q K K J I M J O M N M S M P U T J L M G M O O P P T H K M E J P P U V L M H K O E M S O L T L U M X U T S F G R E [ O T W R R E P O J ] L Q Q L Q Y L L J S Z T J O I J O E W M E N N J E K X [ O F L S L M K G Q Q N U N R @ E S M P M E H U T L H X O N T P N Q O S W Q P T L M G D G L L S Q I Q I K U N U F O Q C T M P R M J R U I T P J J V M S S S P S H O V O M S O J T S S L I V G I Q W R R M K M S I R R Q I M K N I K T W K N \ U N W Q M N M ] P L M O T M M K O V H T P Q Q P W H O E [ N Q P L P R T K M M N M K P Y T M O N T H W V P F D K I K W M G G J P N J N O T J M N Q V O L O E K O M N M R L M L P T O I S M R T J H M O P O P P R U P O O I P U P P M I N O N M J U R Q U F O N K L L P N T L I N T L Y T M O M J Q N O L C O E F K N R O L H P R M M T G M \ S N H H P V Q K K R N P R Q N Q I t ~ ~ ~ _ E H Y L G I L J S S Q T H P T O T G R S K S F V O J N W Q ] M R P U U S M L R J O K T M J M M N \ Q Y S G Q M L M P S N W O J P O J P N P P H M K M S L U J I L L W I Q I C N P C O j! #$% # !  g H S O G N N O K G Q Q J O N N G P Q I H J S N U L M O N S O V S L L K R Q K E T X R R O P H L Q N Z Q K K Q K U J K B J M O Y Y M N L W N [ V T O R S M K U P F J Q M O S N X N V ~#4+.1X+J#1 ~ Q T M M N L N I K O S I M Q P Q J R L L P O L N P K Q Q L T M L Q I N N R G P O S H N V O M N J I I O \ W S M Y S I T R P K J F R T Q J K V N N J P X D N M L P J U T U O G M V Z ~$~1~;^1~%  ~ O H P L W F S U S P M P X Q S T U T I K P K S M O P J N R Q K G J J M H A U Y K T G R Y M T P R K K @ U M K P M K R L J S T R Q J P K S T U M M O T S S T Q N M O M L X P Q W L V ~#G+?1 +p#  ~ Z R V G O V M N U U L S W M L N T K F W R Z S R I S O N ] X ] M V E K K N M R O S M J M G K R W K T P K M I H W Q J S J T J P M Q K L N M O D O M T O K P K M U Q U Q I N L I P K _! # $~##!  n S R M I X S T T V L N H U L S G X T N U L I L U R L l ~!  ~ l Z L N P J L N M N W M G I G I N O P N R S G S K N R O X G L W J N N S U H N V X L T W K L B K P K W P W M Q O P U O T b ~ ~ ~ ` R T V N O Q Z P H S T L M L M T X N O L L Q N S U K f!5#~%~#~!= g Z N N M T T O C V P I I T N R [ J Q R Y Q D O K P T J S H O Q V Q P J H O M O X S S S X E Q S N T Q G R V M O O S T Q J N M ] R D F Y O X Q S L W E S S L O I I S O D S M Q K P T ~#~-i5 -Z#~ ~ Z X M L M P F F K H O H T R O U Q M T W N N R T G Q K L W L R \ ^ Q F S U P C P J Z S V L O M I E L R G P I M N R M U V T Q U T Y Y P N K V M P N P I P R L T T I T O O L U O I W! %~5$@F5 & !  \ W S N K P M P U J M N P K P T O P @ Q M M J H M L O N N Q P K R I I C T M T Q M M O O N I N W P G M R E J V K Q N V K L O O H F G H Q L L P P R K H E M R Q Y J L P I I P ] R Q ~#~-~4o-i$  ~ V N O R N X S M Q K D U K R T O T T Q F T L T J N M M H ? V Q Q R P U P L L Q S O T E N L O N W N N F Q R I Q G K P D U K K V O N K O L W U P U K O I M O W G P P Q N L S L H V L d!M#~& #~!. ^ H O X G Q X H V K T R K Q Q F W R O O M T Q Q P H Q N J R N T R R E M D S P N R Q O S P N Q H O Q J S M I K Q V T E I I G P T W H Q R M O N O B N H L R P P L V K U T N R J S P T S h ~!  ~ n P K J G K N S M J J K C V N S J P K Q S T L V K M Q S T M Z P Q P K D G N [ P K N K T Q L M T A G N X S C P R L N J K N O M G M Q X S S J R R P X M [ N P H N V D J G \ J Q M L A T K G S W N U [ M R W H C Z U X G U N Z L O Q S K S P O G O Q ? M Q O S Y U V O O M V O N J L M M R N J O J R Z N R T S R M U U R N M P P J U [ Q P M V T R H S T R L U K S V R I T K F O L L V N M R R T J O X N A T O M N M Q T R U C M V G S K F K L L S V M S R P R M N L F V L O F R Q P P O U O P Q L P T H K N Q F R X K P J N U T O W G S U X W I W O N O L L U Q Q B E V V U F V H M Q L G M M K R X U N P N S O M L P N W K O Q M R G S D S S T U S U K G K Y L Y Q I K L M P T P L N N K Q L U P J P J S P Q K I O H O R Q J L O \ T S N R G S L S T V W T E K R M O E P I M N M P N O K U J M K P Z N Q O W Q K ^ P N M L R H E I T J O R S Q O Q T Q T Q M L Q Q R K K Y N Q L R O V P J H O Q V Q U P U W S J S Q R L P S P Q S I M J T P S U P O P O R I Q R Q D R T K L I Y N R [ T I M M K Q M L V N N M N M S Q G M T X P N O H L H U Q K X I U V V K L W M V R T K P N K M P I P S R T R H J R S R L S R T P Q L G O Y R Z N H R O Q P Q K M Q M Q I L D V R L W W T D R O O R N R M J F T J M L T M O T S M N V R P Y G V O Q P V P Q U M J N M I T K F L L E P S Q J O S P P Z L T L R P S L P I S U O J P V P H L M E Q F T P Q I M D M S M G O O S M I P L K P I E M O P G N T K M P H O R K U P Y H W F L M N Q O W Z M L P L S J P R K M M I U U P Q U P O A D E K M I P M L J I O L O O F Q Y N Q V T S J U Q Q H C S P N P I I M H T O I W F Q T M L Q J H H P \ Q P S L O N R K H T S V L R L J K Q F I K O [ U G O L Q Q S O R a N Q Q Q O J K S W Q F H M W P M O I W K E J K I Q P P O U L P P X V L R V Q I Q Q J Q T Q G J R S H O Q ] O N U L J M T O J L J N Q L N I V M P N K K S U U S O U T S M J J M O I K O V M M F M M M S M R T V T S D P U O R R R B I M P Q J D O R Q P Z J P O K L P W V Q P M T I J \ S P E K N O O S O I V P T L J O M R N Q N T P O U D P F O U K O I O P O N L N U I L U P W L P V M N O N J R O N J I P O K M M S O O V P R M W S I I N J P K N T R W K Y N J Q M N D P G M S U M @ H P P P I L S K P J H I O S M M U K H K S M U P R J K I Z P L M R T P R X C J O M W N L K X O K U L L K V U N O Z L Q G Q U V P H U Q R J V T W G P P P L M K D U W S @ M K I M H G H J U P N X K H H P N M O E Q N K J N I N N H Q N R M M R M F Q V S L O S H S Q R P R L J H L G T O K R K L M N X Z P V P S I Q U U G Q I P O W U L L H R S L L S M J P M V U J L R T R M H S R S N K O E G T B K L N Q I N R R Y J M V W X S I U Q L P L S G M M L I P W P Q J V U G M M Y M K P W O I N P J P M _ N S X U N I K R W N Q M O R R S O M X R Y F I O T I S R Q R X O P M H N Q J O R N N F Q G L Q K S W Q L M P L F O M P O M O J S ^ L K U M Q V T K L P L N U N I L W N J K S K Z S Q L O O P L T W O J O Q C R S N T T S P N K P I I M I G J U G O J R U K Q L T Q H K P P M V T T W T X P V T U I M N R U X O Q P M T X N P U U L K P K K S N P V P O I H Q Q \ W P R Q I Q Z P D R M X R \ K E T P G R M V I N K J O H U G T K L U M R J V X U I Y Z J J L O K C R P O T U Q O K H J M K K Q K P J K J G J S K P M N N H R M J I V I B T W N V T S D P P N V Q L V O J R F M V Q N O B K J N P S S U O W L P K K X P N U J O K L H P R M S T N W N U N N R L M O T T P T G O N Q O Q M H J M S F Q P G U N M L I J X G O I K L R M R Q L G P S O M N O V V U P P Q C N R H P X L O M W Q Q H C R N O E O F Q V G M A V S U K V P N I O U N R M O O Q K G X O O M Q S O P R S S W K G O I P O M Y W R P M N R J K J P O D W M U L P K P P O N N F I J F Q N N V T R N Z P N K M I H P K W I O G O P M I F K Y R S L Q R L M N R I H F J I N Q T U G L P H O T S J J P J O P S W T U N K N J V P Q ^ F U O V L M K O S L J D R W Q V J W X Q P L L P T J R P V R N b ~ ~ ~ j W U M N U V Q I M O Y R K P K J H R H P L R J J O S N O X J O Q O N F M I K J O R K T N X H X J Y S H P L N Y D L O M J Q C Q P R N M U M L V I M L K Q O Y M S Q K K R U I I R J R [! #p% #C!  j T P H N R Q V M N D W N P R X Y G N S M T U Q D S [ M M Q T M J P Z Q L Q L M K F O T R R P K F R J Z O d ~ ~ } f R J [ X V J \ L N S C X P M M R M M O S S Q K A L F V G N Y K G ~#o,v2~,z#o ~ O J S Q P V O J L T Q K I R O J M U A R P M O Q F [ O U O X M X N N G P N M N Q W X M K U U M O P Q O Z! # $~# !  [ K T H N N R N X G T R K S W I O M O P P O K L J H Q S O K Q Q! %V3 =~3 %M ~ R S N J P W Q R K Q T R J M M K P X R L V P W R R M X J Q O Z S Q B S Q K J T X R U O V I S I K X O W ~# * /~*`#  ~ T R O N O S L Y H V N O G N K L N H P S L P C T H L J J U M X ~#~+~3 , #S ~ Q L U L M M Y N K R O V I Z Q O I R P W N L P S M T J K M U R S I T I L X J O G G T R L I K K M N V X ~$~/Z8 /~$+ ~ W O O H N N N L J J V I X M I S L N N T K G ? P T L F L M U K ]! #~%@#b!  j T O T S Q K O K I N O L T Q U P G N M K I R V K N O L P K J Q K L G R K J L J M ` R S M J J M L G T O ~# *{/~*J"~ ~ I M R V N X H R N R X L K J Y P L J K K W P M K L T S K P G N Q a ~!  ~ s U G [ T P M N I R P V Y L J Z C K L M T O I Y I E U F O O S Q X S M L E R S E M M F N P V L M ^ N Q Q H ^! # $E"~!  ] K T J T O A K P \ F S M J Q M R N R G S F M L K M J N W N O T F N W T V F P Q N @ J J U O G K P J M J L P S S S R M X T Q X O M N S J P M Y F S O R L O V \ N O C L O V R Q Q L P T \ ~ ~ ~ Z R Y N J Y Q Q S O M U R V F L Q U N D W U G S S S L N W M V T N K M E S Q N Q U J M R K S J L Q Y S N S O K Q F J P Q R J L Q N P R P L W S P X P N R J Q W M M J J U V M I U O K M R ? V U T O Q M Q L M Z O M T = M S I R V P M Q K J R P U Q J M Q J K H P R I [ U T Q K L [ Q [ W S S U P J T Z J J O J S K J L I S H M H T L O H C M K Q M O V P Y N Q P R T T I Q J K R J M S R O K S P U T C K S H L S G N G U H K O M O I P M K S Q P Q O R R I K ] L T P R N V S O I M F P O M O O K U I S M J U P V M R T H [ T O M S M R V L F K K P F E T X N P N [ H I M Y M F N ] U Q T H N W Q M K S T H Q N F K R M L M O K K K T R J Q H J S R T M O B C M Q W O H K P R K Q S K M T E N K D T P N U N O H O N R R L K I Q T R O R L H I T Q S O M P Q P I L P P S W P I V K P U T N O P X R H I P S J S L P T J O U P U T P V P S L M W S O M S K N O I N S K Y M N S R G Q L U O I H M M U X U O J K Q H N P U L X S U N O X V F K U P O W L P P N O K T T Q W [ B P R K R P T X V S P P L L R P N N S A D N R M G O O R T K G N L K Q [ S P J R S T ^ N W Q F P P [ S I S J F X U R S U Q S Z O L W S O R L Q M P Z M L R W P N R N R R K K T P R H O V R O N L U O I T K O J R N J U M P S O S N M T F O K S Z Q M I R E K K T K L N J E O M F J T ^ H Q G P V U M X I M Y S X J N N S Q F N L T K G M P J M N K O N Q Q Q Q P R H O V K O N K N X R V L I O J L M J M K S R F ] R T P R F R O J Q K O S N R M S R F M F K M R H S P T W T R S R Y J K P L H R I Q T P W I M O L N T L S P S L W R N N I L R O L L T S Q R P M G Q L R O O K M N L Q V J L J K J O T P S A N H Q I L M L L R Q C F N [ Q S M I U M K S H R B R K O I T P E P M J Q R L T P K G W Q O U O M U Y H U S R S P [ Q T J H O S T L V G R F E Q F N N T L P A Y S L Q Q K G R U W N Q O L G M O I O Y T I T V N Q F V S L H T [ L V S J W E K M T N K W P M Q J T Z L O M Q Y H U P E O D Q M Y R W T Y L W M Q F L Q Q N Q S H P Q T K R [ P C Q E L F S K Q N P M H B Y N R M P W K Q I Q K J O T K E L O J O P S R J R Y S O K R L U K M T R G Y O N S Q I O P M G J O L O K J O E L X O S X J J N W X J O R N Q J N Q Q Q R R N T H S O L V S F S N V T H O P R P M Q Q Q [ M R L Q O I N J R W O S Q N L E Q S O Q Q R Q P Q D E O J K O G O N M N O V Q N H O E Q S J K M I K S Z I N P V Q N N L H Q J T K M L N O H P I O M O L P M T P P P G I U Q O O R R L O J K U N Z I H K T K Q T W S J J S N F Y J N K K M R R P P R P S Q T J N V X Y N R O ^ N U T J U M N S P O N S Q V H Q I N K M S E V D Y I N P N Q E K Q I R N J P P W M L R K G W S V S R P L U O O L Q O P W P P V W V S S O L L M K Q U M Q N T N Q N V S T K J P M M K O N K L U N Q H N R I P \ O O S J U R I Q N [ Q L R Q Q U L J I V V M H C R P T F L U E R X Y G K V X ] V R L O N O I M M P S S L O J P Q L P P L J T O U L M R Q O J P U J K S W O N H P E L Q U S O I P U O N Q P P D J O O H P P K Q W Z T G O O N T G T O T X U I E G Q L W J X J P L F H O S M U S S Q Q K K K L S E J P N P R M L R U R K M T W P Q J K J P L D T U S R I I J S I G Q M R P M F Q J T K J N U T O I S G O O N K T V P F N S Q J O Q E Q J H Q U W N I T M L O X P K J S K L P T Q I S Q O R K R L J Q V K Q L Q O V O T D Q N Q K T L M T M J P K I I L R O H N P M Q O L M W K R N R N O ^ [ Q I S Q M P Q X K I V E O S E M A H M U L A D P T S K O G W M P P Q U M T M O O H N U K [ I F N T I J I R Q M U L O O R N R T N I J O J S I Q L K G L P U Q I Y K H F I I V N T M M P M O M R Q O M I W O N N K N M M H O Q L K Q Q X P T L O S U S Y I N V O O S Q Y C P N P W K O I M U S P M [ I P R K L I F O K P T N N M M O H T N Y J K L H N J N P K N N H M P J K I C M W G R W N Q N M P Y U H D J T O N U O Q K G F P S Z M J L N Z T L P L R U Q S Q P J F Q N S E Q Q S Q S B R Y J K @ O M S T W H K O W M U M Q C Q N Q S V O N N Q J O P B F U N P P I S N U N V Q M S E S R X N V R O X E Q L I H O L W K M P P K R Q J Q V M P V I T T M P K F K M K P Q P M N N J S M P Q V I O U Q N T S J P E O J L K R Q R M P N G K P P P [ L G R X Q L N U R J I J H Q M G E @ W P T Q R R G Y N P E K F M S O R L L R O U R K I O K K E R N V G Q I N J L M Y P H F K J V G U M N M M L T J M P V N R N R I T N G O J O N P P T M P D Q S R Y K J Y T F M W L N K K N Q H R O Z D N O O M M H P N U L O N H U L V S O T L H R P F R D N T S Z V J H N F H N S P M R Q H T P W O N I L K L L K K P J S N M M N Q I G V Q N P N R Z G I G K P T I K J V N L L R P T S S P P L Q M M Y P N M M B J N Q E L L N U G Q I T W P Q O E P R R O M M T P N P N R T Q J O H J V T P S R L G