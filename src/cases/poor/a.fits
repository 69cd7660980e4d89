SIMPLE  =                    T                                                  BITPIX  =                   16                                                  NAXIS   =                    2                                                  NAXIS1  =                   96                                                  NAXIS2  =                   72                                                  EXPTIME =                   60                                                  DATE-OBS= '2027-01-06T21:00:00'                                                 END                                                                                                                                                                                                                                                                                                                                                                                                                                                                                                                                                                                                                                                                                                                                                                                                                                                                                                                                                                                                                                                                                                                                                                                                                                                                                                                                                                                                                                                                                                                                                                                                                                                                                                                                                                                                                                                                                                                                                                                                                                                                                                                                                                                                                                                                                                                                                                                                              X L M P U S T U S H D Q R Q U H N Q R U Q T F Z V R M L T Q M Q W T M Q Q L W L O K H Q P J U J L X O J Q M L M G X U O L J K S K X I Q G J Q M I J I Q V J T I P N J F Q N V Q J S N S H W V R J N N U L Q O S K M J S U D O L Q P N R N S I P C T P I K R L K L G M P H T V N O O O P S N L T J L P Y S S L K N W O N J D X P L T K P E R K J N P L T L P N N M T J O J M C X T ] V N K R K M Y > L N S O I R M V J M S M J O D N M K I R R P T T O R B M D S M K O R M Q N O R U P R K Q S R L J G M S P K O P P I U Q V T S T R M K L N G Z Q J G O O M N Q U Q Q M M H T N U T K O R P C S Q T M I S W V U P O H W P X S K N O Q C [ L O L V J K O Q M W Q T T L V M P P U F L Q R H Q P W S R H Q T S L R T M P U H L L R H O O V N T O K T I M S J U O R O Q S E U J P L N W S I Q C S T L U P R I Y S P U U O X R V I T J L L I ^ M R M N V J U D O N M S S P R S P O Y T S U V Q K Q Y K E L E M V N M T O M S T V P U K M E I T F Q U V O E J S S I J S L T L S I M O Q N S K M Q R S W N P Y K H T H N S M U M M E S F P J L N S U V L S L O O X K M I K S Q G _ E O G N G Q V X R Y Q K K U L R Q U M L I N I R M L P U U J I P J N N P S F S O J R Q M V O N T K W M M J M S Z O S L R I T K U L L N O P O L N O H N M L Q E T N Q Q P S P N @ V G R M W H Q J I K J N O P J M N L I N O B F U M M P K N U Y T N R P M K N O Q S Q U T L V P I P M I K L M O V M P V I S K Q T I S M S I R R H M P J N O Q J Q U L J D T Q L R J T O F N K S Q W U P F J P O D M Q Q J P H I P P P J G S K H T T H Q R O Q [ Q N J G L P O M R O O H K N X K F Q S O M M Q M P U O R Q K M M R S Q Q T R T K L K F M Z L O H J L Q G R M S N I Q G U S P L L O L P Q N M L J O M Q M R Q L P O X H Q T J P K L T L V O L R S T I U N R W P L T F U P L Q Z H I M M R N G M K P P T M O M K V K M H T R O Q O J T J M A L F U T S O N M T R K G O V H V I R R N U L K Q Q K Q O V M ] M N Y M G R O S P J K O O J J S K L J S B H U Q S P ` H V Q T O Q K L V T P H N T K G M W J O U I T M K S N M P T X J I M O P N U O O P N R O I W I W Q X W N S N T Q N O R X Q Q U P O W V P P R L N E J U R I H M T K L X H C M O O H S [ M O D I H P L M I M P M S R K L Q E S Y W J R U X K P B F R J M Y R P N S P P M D N U O O k ~ ~ ~ c F [ P S S W L L L H V K O X M P R H N X H H J F O L N Z R N P J R I Q M X R V L M M T P L S O M G H S O V M T T N L M Z M R M W W J I V N J V U X Y O V R K O M M T R J S N P Q Q U _! #U% #@!  l Y P K S K O L U W W K O F Q O T R N V T R I Q H E Q Q N R M L I U I R P F L T R T U L L P I K O W R F F C L I Q M S N I T T M E K Q N P R M R T Q P U U F V V N Y U M F Y P Q N G ~#P+v2 +n#A ~ V T P L X U M U S M O L Q I [ O Q N W O D M N M Y O W G X D O Z U Q J M M S S M V Z U T N R M P O U H Q V J M Q I L H O O K Q L N N N N N N O Y O T M F K V D K J W L Q Q K M L P ~% 2=<Q20% !  V F I O P T U F Y S C M M I T L O T Y H O P K F L X E O S U U K N K T K J Q L L O N X I L P L M M V R M F H S N D S L Q Q R N L P H P T U G N L K P J W R O P U T K X E U M K L Y ~#N+z1~+~#N ~ X M O P N Q I I M Q E W L U X U P N K O O M O V Q J T Z L Q T I M W O H Q L N L L P R J U K G T L R S Q ^ @ Y M T H R V H L K R S K F Q R O J Q O R H K Q X S J N R T Q N K N T Y f!"#*% #P!  ^ D L Y G S Q M A K M R Q G M Q M L I P T M O T K K V i ~!  ~ l U P L R L H N W J N U K Q U H X S N O U P U S K N R L N M R P P S P P S J H R J L S N R H Q T R L J I T Q K M S P L X f ~!  ~ i P I L J P H H O G S P T N L N S I P L X N O S R K K d!U#~& #~!_ i Q W I C T O L N N K P M K T W D N P M T N P H K N W K N O N K S Z M Q T B K N S G L O Q M O Q L J P I N O M M F F Q R V U M L S X P O J Q M M D C I K P T M J R R U F U R V X L M ~$ . 5~. $  ~ Y S O M Q K Q T K J G N Q T K J R T I R S U ` N M S J N V N R K I U S H G L J G L M G N M L P U N K M Q M Y S Q H P R Q M F W T R I R R N N Q K N S O R O R X T J R K K Q U J Q W! & 5~Ax5~& !  S S T T Q X P M V N U L V N K P L X L L N Q O R U J O I W U L K M L I Y O ] S P P P N P M J R N O U J Q M M Q G O C T M T K P U R M U L O P O J O Q F N I O L Y W V U P N O P P V ~#~. 5]. #~ ~ Z R R E N Q V V S L I P S G N R M I X N L O D F O R H R F L R M S M L M T I N C T S P L U W R H N P P W S P N P I W R P T P [ Q L Q Q P P P K Z Q C R E J P K J K R [ M M H J N L Y!B#~& $ !4 r M N H S M R R M P K P M S R Q M M M L Z T T R U I F Q Q L R N O N N T W U P K T P M J P V M H H T F U T Q M V T S H G L V N O D M J L R R U Z I I M K T G N J N R R R P L L O J E J s ~ ~ ~ _ T I G L L M Q L I N O D M N G U J R U W Q O Q L K Q V G M S L N V N S R N L H N M I R I N L N J P Q R D M M I L I M R I N O J K I P T Q S L N N S \ W P O Q L O O X M N Q L M R W O S L W G U J T N K Z O T T M M M U Q L N R K M S W K L R Q I E O O J K J S R O Q U J D S X O Q K P L O Q M L T R T H J N P N M H I L U K M N N G G M H W Q O N P S O X O A N Q P O Y P X N R N U Q H M T O T L Q G V K S R I F N T V P O N U N Q P K O J I N R Q W Q N Q N S E V S S Q O S P S R G R T K O K O J V P L M S W N L Q P K R O M Q R T J K L K P N P Q H L U Q X W S T D O Q P X N M L Q F I J K X L Q M S I J G M O V R R V S O G Q P I V V Q W X I R I O O O C O T M I X Z P L K R J G F N P P R R O P T O W Z O O T N N I N I O R G G R O O L J K Q L O P J Y P O R P G T P P P O T X R T L L N K K P M D L E E J P N D O J P G S P O N S N N R K I Q M N P K V P L O P L Q L V U H L R J H V R T H K O I S M O N L M P M L X S H L W M N Q V U E F J L S M H H M S V U K P R P S S S N L J S S K P Q T K R [ V N J L Q M J H I N E K P Q S V S G K K J T J L O N L I I J K O R W I P P T F Y L L J Q R P U T O I P M B K J G K P I T W S T K R X O Q L Y L H X N J N H S G T N P M K T O K T L [ M S N [ O K M O R S J I V R R M R I S P S N N R P M M V M T S G U I N I T O X S N N R I K S N P T P O L J L X N P V T U T N W S R M L F M Y N V J M T R O S M L J R P P Q K S L H U X P L K K H N K R I H Z K N M J J T S Q N N J Q S T K K E P T M C F L U O N H Q T J I S P J N T E H H R M S X F R K K P J E I N X S O H N F N O O U S O M L O W Q I S C R N Q J P S K ? T H Z M O N T O R I W T R Q W O R L I L O P H W L T P O S L O K E D J Y U N S U W T Q J N V P Q Q I K U S N V I P N P N O L L A O O T N U Q R P O R T T K R M J B J L P L K Q O K L P H V J P T N P E O M U J J R Y P O P N T [ Q N M H L T M R R V O Q M U Q N O R O L V F S R H N V O L R P I Q M E K N F M R K P G F L O N M O W F Q M D H P V B O U M M V T Z Y Y I S N M \ O P L S K O N Y J P P K L L I N R Q L K F W J N Q O I T M N P S Q P M R M M J M M R J S X O O Q P F J O L Q L T M P F L U G U N R M T O G J M V I M N H P T T Q S U X P O K H O R P F O M L U I T Q P U O S Q S K S P M U E K K F V O N O M L M Q M Q K U S Q U W G G X K Q N Q R S S O S T N P R M Q R N R Q Q N O V S N L J I T H T P N T M Q Q T A P L R O O T P S L S H H K M R T P M H Q G W N S O I T G R O L L S R N O K P L R C H K N K N G K J N P M L T S ] I N K O U S S G [ M T J K Q F H L M P R J L R O S J U M Q O X I R J V K Q R R O N V K H O P H J Q S N O I S J O I P R I L P O O Q M N R O H V T J H N U M Z G O K I N D L O P P Q V I R J N K M N U O T P H J Q N R N U K O T D N L T I U O V I F N P M M G S M Q V N S G O O R J T H I M C Y Q K G N I N J T H I N L I P S R F P O K ] E O O L L O H V V X Q R O S G F T G L L F [ L N J I T L N N O M M Q Q S T N L Q Q S S N M K S N R O X J O R O U N I U H O S U K J P J K V F I Q Q K H Q L M G H N M I K P K J O P M T D U J J O I I O L N O P N K X N P J O N D Q J R S K S M R N J P N Q N K L O E R S N M J M O O P U S M R W V Q G P N O J O J P O R V N I R Q X L M K O Q S L S K S J L V H P S P F N N J W P O T P O J S U S L F V N M T T P J U J L U F R M J M J L Q S I [ P O R R N H J V S J P N W E K S W Q G O F V P P O K Q T M K L Y U L X O O R I T M P R P J Q H N J T H J U S O Q O M I Z L Q L Q I M N O P M W M L O N H P P S T J O P P M G J K P P M O I O P P E H X P R P V J O U H [ I O S Q N Q Q O K N H K V T M N M E N R V K V R M O T W R I M P O R Q E P N P Y G R L K F N Y K S M K P L Q L O P M P O O J R K W L T Q R N T J L W I G P X P N [ R H J J K [ O M P O P R U R O P Q O Q X O N N R W T T M J L M R I P P Q K L \ F K N R N J G N V T H H I P K J M O I P O U N R P V F P B N O Q W I T T T U K A I R P M Z K Y X N F I L [ T ~!  ~ l G N Q U O T N P O O K \ E N M I W K U Y U G R R R K L X L L Y N U G R R P Q M P Y Q P N P H G X V R R S L T P Q X Q P V X Q M O P F I T P V W E R P M O U I Q I N K V S O R Q I \ N Z!4#~% #~!5 g K K M U G F P I K J P O T R P K M N K N T L Q W Q U V R V I O O H N Q H P G H O W U N T T U Q I M U L U b ~ ~ ~ g R R N M Q I L S R M R W R L G N G I K W J E G P L \ L J Q N V X ~#~,~4 ,~#~ ~ P R I K W O R O P R K M P Q R K O P S T R M B P M J F L J O O Z V R K T N U U H U R K T M Q Q I N P K d! # $e# !  Y U K S R O S N L M N P N V W T O L O O R O B a R P L S L O C M! %c4 ? 3~%~!  ` T N O X L K O X N O J R Q T Q L M T O N K K P I R L R P N R P K F Q K V R I R P V Q K N R E W N Y T ~# *~0~*~#  ~ Q R U N P J L S O J L L K Q N O O N Z M X M \ P L O Q S Q N O ~#~-!3~- #~ ~ S Q L S Q R C W W F S U L R M Q T K I Q N Q H R R N M H O O R Q N Q Q M P Q M N M Q R Q N L L G N Q L ~$I0@8w0i$~ ~ [ I S Q U J ] I I J U J P K J J F S G J N O N M M V Z N T J N X!+#{%Z#~!5 c N P R S M K S W U M N J O T U [ N Q U W N T O W H T Q P D L J E Q Q I H K M L G L N T P F R W K M S Y ~# *N0~*j#  ~ T S Z U Q S Q M J T S Q L R Q I O N V K R S G Y P T K M S B U S b ~!  ~ _ O R P M S P J W K W V O R R K N W [ L L T L S S J Q W I L U E M Q J T R N N G M M O S O I G M O Q N K P o!!# $d#)!  h T Z S K \ R K O G M T U Q L O O P T N Q M O L V P L Q O T [ S J H V W V W P [ H G Q G S L V L J O D R F ? M T S I P N N Q I Q L Y R T J R O O T O P V Q Q R T L O O O N N Q H U L Z Z ~ ~ ~ c R M Q ] R Q Z Q N I O L P L M N Q O K J M W T P U N W P M M M J W H C T Q P O M Y L I M L N M N Q K N T U G F O J S O R S T J N N N O L M T H T P L Q M P J O X J O T V I Y P M T P P R [ S T N L O K O L X A J J M R J U T R K G I P S J S U N V S I E P O N E O O P I O K N [ T L N P S J T L W H G F P P N L M N M G N V N Q R N Q H C V P Q I N G G X X L Z N N I N I X J U I R N Q H N N T O N S O T X M R R M I P L V P H U W O R O M J V P R V Q T R N R P S E L I K R F O M N R V P L P P P S R G O J O T U Q W H K G J H M P M P R N X S S W P L L G Q P G H R N Q Q K O Y P P K O O R I L N Z P N S E S Q R J P O O V O J U U F [ I I G M O H N X Q X S T R K I X O S Y U T Q L U I P V F _ S R L K I G S X T I M Y J O S T H N J T Q I S P S N V O L K Q N N K V N M O O I M L R K G J Q M L L Q X E K L I X P I J I K [ Q E Q T K V U M G N O M N S O P G L W Z O N L W U K O S Q S N W R M N P K I U S P R [ S N O J N J O Q O M X H R O M G N V G I Q I K O J N K U S Q R K R M R P P O Q N Q F X H P O O J H U N K R P G R P K S Q M N N P F H Q I P K Q D I T H I L W N P F R I R O I I O W N U S K a I K U L M V T L H U X J K J P K Z V I R A H N S I S Q V Q N R K I T O P N V H O K M S O N T J N L F N J K Q F Q Q Q Q R J I G F R M P O I S Q Q Q K S T O N S Y L L O L X N J S R Q K R M O O W I P T S X L M O V I P R S G V N O K U K P M Q Q P M J Q X Q T U Q N I N U K I Q Q F Z X F K G P N Q J I N V G M Q L N M Q R T W L S G V U L L J M N ] Q J T N Q O N O M I I O Z L R K I P M X I P M V B O S Y J T V M I S V S R N T T P U N H N P L L N ? R Q R M O L O L T U I R I O F C A I N O P P O M S N M X P U V J V Q U T I N S S L R P Q Q P T N T L S W P N U J V S S I P S M M U I I H S S I M P L U O Q Q M O S V P Q U J R N X T Q J O R ? V Q I Q M P L P V S U K U L F I V L [ K K M H M F N Q L Q P M Q N J O \ J M P K R K L Q O S O I Y I X J O O B P U Z Q U N Q R R H O P S U R F L S N M A K T S M N J A U H M P Q M N K P T H K S L V @ R O N W V N P K J T J T K L Q Q O O L X M H W K T S S P D N Q R U L N G I P P M O X P T I P N M V H _ J M Q K Q M K S N K T L Q J N T U O R P W P T G M G Q P Q I K S B N W V T O P L L R U P Q L X G H D R N U I R Q S F N P M S J M M O K N L R P S K J J K W P F L X P E K C F I X M T E O L Q T K L U R G [ K S Q H K G S P S M N H S O V P R O M Q G S S N N P O W Q M O H O O R R N R K Q T L T V K J Q R J S W U L V M M M J V I S O S G D N S P K P J J M J I H M M J R G P R M V Q M H \ M P K T R T N Q S S M K N O T E J L L V J J \ T L J P I L J Q P X B J Q E X S W X L I W T K E V I R M M L Q W U N P L T K O L I K R M F O Y Q O J K Q M I H M T N H P R N O L P Q R N H R L V M R P N K K O P V I Z S Q N J D Q O L M U O O Q P S Q F T N S U J N F M U S S F M S L R L P K N R I P O W L J L M L H K R L W T L N W Q T Q T N L K S M S H R U U T S W L T H N O L O O Z L T W I P Q L K Q X L M P M M Q U M Q O O Q K K I Q P E R Q Q T X O P R I G V I I N L S @ S K P R P I S J K O U I R R M F O M I H U S U ] M U N I N S Q Q N P I C P L M P Q R L K H U Q O R N N O Z M [ M [ I O O G U W R S P O L P Q Z K M T W B V R T O O U N M M H S M Z R L O M Q I O I K T U S S K Q D T O G H T E Q R J Q O K O Z [ J R N Q Q I K K W J V P H Q N [ T N S L I O T S J A P T I J T Q Q J M X K J M L O U S R P F U U A V R T ^ P M G V S L P Q R R N H W P M P M K T J K K P O I F O Q V L ] W K K O G V L J V H F K O X S W U G M G M L W M K P M O G N L I T C U M M N Q J J I M O S S O S D Q U W P R A O V P N J H M P L M J N P U N K S M O Q O M P P P P O I P Q Q T Q O N Q M C Q P L O L S N N M H O Q K M R G N O Y S G M T Q R S P U S I N M H K M U O Q O D K P P N K P Q I S O K N Q G N V T K K Q M J M L L M K P L Q P R I L H N Q I O N V V S P R J S O R P Q K M T N P K R P P Q N Q J O D N N R K O L T G M Q T I E J K T R D G K P S G R P O N K M U N O L O K N R S M H I Q S R V J U N ] C W ` S U L D Z Q N I N L M G N L J Z Q V T O N K N R K N X P N K L R W G O L S P K R X Q P P O Q J R M S K \ H M N P P L G O H O J Q O P J Z V R P N M T M R R [ L E V N M K U J Q T U U I L S Q O U N R V Q I K I Q P L R N K O M N W V L K N L J T L N O L W T P J Q K M I E E X Q \ R P L O K T M N R Q U Y H T P M K K P E L S I R O J Q Q M Q K E R B J M N J V L J L K Q H N N M L G M U J O V P O Q Q L Q W M S O C U W T Y I G X T U X L P I W S F Q H N U D Q M R X T O J J S R P S O O E O R Q T H P K R B P O R T J O W Q O R O J X T H L R S V O L R G H O H P O L K Q Q C N P M Q S M R N Q K T O K U X N V V R