SIMPLE  =                    T                                                  BITPIX  =                   16                                                  NAXIS   =                    2                                                  NAXIS1  =                   96                                                  NAXIS2  =                   72                                                  EXPTIME =                   60                                                  DATE-OBS= '2027-01-06T21:07:35'                                                 FILTER  =                  'B'                                                  END                                                                                                                                                                                                                                                                                                                                                                                                                                                                                                                                                                                                                                                                                                                                                                                                                                                                                                                                                                                                                                                                                                                                                                                                                                                                                                                                                                                                                                                                                                                                                                                                                                                                                                                                                                                                                                                                                                                                                                                                                                                                                                                                                                                                                                                                                                                              O M X Q Z J N K K O L L S M L G R I I M M S N Q L N V P S I T J X N O S Y I P N g N N L Q X I T M O N S O R R O M P P L V U R L G U N P Q H K N Q N Y M L T C Z M W L K P N O I U A P Y N M K M T U N M R N Y Q T \ T Q J O S J P H S V H P U L W O P P N J Q Q R M D N M V N L P P R L P X Q U Z I K K L M Q T [ T L J P P R N S X J J S S H F P U J L L J R L V M N P H Q S G M P S N D N W P M J M S E H Q P P S R Q L L P L Y I X P O J J P S W K U J M Q B U M P P O C L [ K P J N J G R M P X P U O O U L M N M T Q K O S U T M V O V O K J U H J M M R R S L M S J D K U R X U O P V O L R Q P P S K M R R V L V P Q R Q > P J N N N K P N L Q V L P Q K Q S L G V I R M R K Q S V U H T O K C R T O U T R U P P Q V Z N W R P H G R M T W Q F [ M V M T N ] O O S T P W G Q C G K I M Q H J N N O O J L T L K L T Q L M H T N M J U S M M I I L M Z U N T K F S V O N U Y J T W S R N Q I E T G K R P Q U I N P L Y T O U M U L S K V I T N S R W J U U T U P J N O K N I W J Z O X R U O U R P P X C K Y M W P J K L M X V N T J O L P J R R S U Q R O Q L J N O P V K F Y B V X R S M O K S S P S J H S P M L J R K S P H P N O N K R E O W T H T K W N I N I U O U O Q O J I Q S J V M T O H V L V O F P T Q F \ K M ^ P T K N Q P @ K O H Q L M G Q V S K ? S Q R O W M W M P X S F V I N V G O V U I Q Q F R L G R \ I P M O Q G Q O P Q R L Q R O M U I I U O N P I O R K Q O P L T R P N R N O O P P R N Q E O L R M H S N P P M K O K R X V P P K M S V K Q W M N T \ I O M P K N P K J I R S T Q Z P S K L L S W P Q Q T N U S R M L N M J K L M M P L R O W M X T V S T L U P H C U I Y R L R T J R V P X T P Q S O L M O J K Q T N Q T X L X L H T P L N O M U I M O N L K S W S W I M ^ G O M E N Q P S O U O S Y [ N O R R Q K H U L V N N L K T T L O O Q T D K O R T S P S V M F S Q T N O N O X I M J N X L R O H H P T H L T Q M K D N S P N N S R T L P O M M P R X V N P R I M S N N Z T Y P Q L Z D Z K S O S O M R N M [ M V P R N J K N N O S X K O M Q M U Z V O N J R O E L J D W M V J K W S R J R M T F P L R E Y U < Q I [ S P P K O N O R H P R K Q Q O J T R K N J V S L M W O O R R G N M N S Q K P P P T O M P L F G T L Q V O W N P U I Q R H N T O O H Q W L M Q P P N N P V L c ~ ~ ~ X N M O F M N R O M W O M P G P J L H T N O M F L N P O Z O O L M Q P Y U R N O J V N J G N N V J Q M P B J T M P N U P N T O P K E T Q O N L U X T O J M N T O S T C K T O R T G K R c! #2% #"!  l S R N V M S M R Z F X O T H U U R M P N J W O O L E U M Z R I U U F Q X R S R B T O N M M T W L M O U R Q J S S R T W R G P P Q Q P L L T P E I O U P P M O J P T J N P M L M J K ~#F+R2S,U#X ~ P P J Q K T D F N L O V O ? V P G F S R I J P Q L J N T C J U I N R Q N H S H O O P T V J H Q J Q O W N L P G K R K R U N T G N P H I ? J R X O S F H P R J J J K V S J B O T M [! % 2 <v1i%  ~ U Q S O ] O P N Q U G N Q U Q U N I B S N E N V S P O U W O W M Y L J M O Q M N O S S U N I V M R C I Z S P R O V K Q P G R P V P P [ X I R J S I Q O H L H S R Q N O K N H K S N ~# +~2 +C#P ~ R R O I H I R J B U O M M R N Q T O Q P K I M Z O I N T U S I I N R L E L L L D M N V J J R P L G J O L M O M W K N S N V N J G P N L P F I L O L L V S G U M S R V O R S U N T H \! #T% #b!  e N I T K K P K J M F D \ N M T S I [ O O T L Q X P D i ~!  ~ q S U S K P Q R O N M T L N G S D R N L T L U V M M G X W Y L T Q M Q K F T G M R T O O Q S c N N L Q L R L O F O W N Z e ~ ~ ~ g P K O F T Q P Q N H U O P N Q V N M M Q Q J H N U H h!W$ & $ !A x S V S K M M J H M S O I H D H P Q K J K O O V K R M S L K S S Y T K M N J O V G T T W R K \ V T H L P P J A I W T M N O V O P M M U L J P O R Y N G N O V N Q S U Q P U R P Q L N ~$ -~5". #~ ~ P L M P V R R H M S S U C J N Q D U L P H L N J U N P U P U N J N U L N N O P ] W Q T T N V O ? O G N R P N T L L R C M O T P C T T T F L G L X W P N V R N S K Q P L K N S Q S S! %~6 Az6 %~!  K R O Y L J O Q H T H Q U O Q V H a N W P P J V W O Q V L Q Z B P P E N Q P M R P G O P M J L U O N O R L P Q N J T L G R P Z _ P U K H N R H R V M U Z X E O Q O K P M Q M Q Q Q ~$ .36 .,$  ~ T I L K O R O X T R V L N G U O Q O G U K N N M M Q O R J K S N P Q N I P N G M N Q N R M J T M K N L K R V O K U L K N H U S S [ R O X T E E N O L O O O L O O R N I L U R L G K r!=#~%~$ !$ a R G M W O L M M L T V Q M T R N I P W P R R L M M U Q Q K O I M U V M Q T X P P V S Z P K L T M O M T O N N P R K P I Q S S T Q R O S F Q M P U Q Q P S T Q S I U N H H K M O J W _ c ~!  ~ m L Z N J P K J V I N V M W R P R N U R O M S S L M K L W S J Q C F L R J M R J N R S P U W I M W P R P S P S R Q E V L Q K P J K O T S H ^ J P I Q Z T O M M P S P O K ^ S S K O R X J N T Q W R T I Q T O L K M V N P Q N J Q Z T M M K U N Q P V O S P J Q N O W U P P R X H Q M M Q O L Q I S J N M L L P V O Q Q U N L N I N T R K J L M H R Q J L R H W F H O Q I N H U I F Q J L T Q I X Q R L N L Q F P J P S U I I N V V T I X N M O K I P O V S L U R J T Z R L K J Q R P B Q Q Q R X M N J J K N V S L Y R R I U O L J P P M X F Q S U T V O U R P O O V D R U L S Q L J S C L P S O Q M H W S R H X M J K J O I M L K O P Q S P P R K M K [ O I T T Q Q O S V R @ H I P O P D M T J N W J S Y O M V P N L S S U S U K L Q K T L M F [ O O J P M K I X Q U P J M U E P R O K J O Q M M N Q Q J O O O U M P J K L R J U P I O R L P L K T M M Q I U N Q R M G R Y Q L T \ N R I F L V O V [ J M W P U O S T Y X R J M W O H S T Q T S I N R R K J M X R J Y M W R Q H Q J I Q S N S T P R N H O P L S K U L R R P N N P Y O Q L K Q G L I V H R T Q N P M X J J G R N T P H V N Q L N K L L Q L L X L N R N S X M S K O K R X L S N Q M N U L R J I [ C N K M L T P S G [ Q N U P L ] P H S S Q T R Q T T \ M Q U K J Q Q N H T Q T T U R L P U K L R Z Q J P N F E O K B I U K P R R Q L V O M O J N R E N Y J P P O M Z W X S T V M O T D T S W X M P H L [ P R P P O P Q O M P U N G K J Q Q K X H L W H O M O Q J Q X O R U S V E J K K K Y R G N W T K S O Q L Q M J L M P Y S O P L O O U N R O S K L Q R N Q O T L K O Q O V Q U I G U M R R Q L J K O J S K V Q K N V R I J S T O M K V S N V P N Z M I K Q P P K P N Z M Z M W K E P Q M P O G V H O N M D N F M K Q L U J P S O R Y M K T N L P P F L Q W Y P L N S L W W M V O M I P D P Q P S M O R N R N P Q V R I K I J O M J T L O W K N S I G P Y L U @ L I R N L O T O ] M U Q I R O R R I O L K J M O R T K Q B S N Q L R R I O O J Q K P T O O N Q R O J N L T P Q U M O Q H I O R I L P Q L W O S H O K R R R Q V O K S X P \ K Q H G R S R S I K L Q P R I N V L Q S L P P P P V J J K K O O T O U M T Q O M U M O L K P T Q I N S J I R V J N Q Y L L L P R R ? T L I R M I N O F U P K F R Y D O Q S K O K J S G J W S L K G P P N K W S P Q W Q N O O S U Z Q O N P I W S H U V R S X F N R V S P U U M Q K S Q K M L R G U V G R R I P M L S R I P S Q T G O N V D N M O L P M P K R S P K = P O M O R N G Q M I K L O M I Y Q S I M R H R T V V S K K V N O N L W V U W P G R O Q Y D G E Q L J T K O D W X P M F O U \ I S P N P X C T N L K J N I J R S U L L J T H K N P O J N R Q M S Q N I X L P L S Q P G F O G S K P S T O I P O N R W K R Q L O N T Q Q G W Q O W Q Q Q Y M I I I I T L O N J H T I L O M E O T W I J K I U S H X N M K D Q V O T T T H N B E N W S L Q H X I O J L O H O Q O R M M S V R Q R Q D S M N N L Q L N M H R Q N I O U U Q I N N I O K Q K J K V M L U H V S P Q T R O V Z I G X U R T P M Y M N N R V J V W S H M G L M J L U S I Q J G P A N K U S D P X S K M J K M N R T O R A N S Q M M K P M Q Z Q S L V M S G L J Q O G J J N L H V L Y T I J P K Y Q O P T Q M E Q J M Q J M T Z O Q X S X S K Q I O J K E R K U L K J N \ Z ] G S K P L S N K W N O L X V ] P P U H N L A R X L M P K M U V P R O V K X L M X G M L Q W L Q L L P N T L F I P K N R M B S V U L Z M Y R X H M K T Q R Y I L P S J M O U W V O O S O S S H U R S P P M G P N F N L T Q V Z O X N K T G I M U O J T U Q B M O S M N K L P C R Q S T [ M I N X K H I L P M I Y L F G S M V J M Q O U X D M P M J H I I G N Q N N U M J Z O T R S K K V L D H N K U I P K L K L N R U J V N M E N L Q V J C H K T E Q O X R Y U Q C T P E O P _ P K F N T O M W U N P [ R N R V T X M W S K G P N P V F Q N O J M C Y M S V W O N X Q N K N M N O V I J M J I O P M J M Q T M O R X N H T O G J S X S N N M N Q L P T U q ~ ~ ~ a X R M D I N N J W I M R M N T M J R T K S F J T R E T V B N Q V I M Q Q V K T T M Q S I W F O M U W N I H M S O W O _ K W O T G ] V M J U T F L U I P H X O J L O H J O J ] J G R V m!/#{%@#~!= ] T Q O O M K R N Z U H I M T O K O O O Q N S O Q M M I M X Q N K J H O N T R R P S V Q S O K T K I M P T W ~ ~ ~ ] O Q S I N P H Q T R O K \ O T W N J D I P L R I R Z I N P N T X ~#~- 3~- #u ~ W T X Y F T O H S L R S K T I M M R S Q F M X H J Q M [ M P N M O U P P Y P J S K L G N P H H P K Q M d! # $~# !  _ R K X N P \ U M T W V M X M N N C G N N J Q Q M P Q L M K P X! %F4 >~4f%~ ~ R P P F L S Q P M S L W L O U R Q L T W O I N Z R O J Q Q T M Q V Q Q L F O P N G O I R V S V L O P R ~# *b0f*~#  ~ I U L O Y H R M M M G P L U O G M C I U N L S N H N U Q Z N I ~#~,k3~- #~ ~ S K I J Q U N O M N H L R P P P N M R X S Q O J F P H P Q R L H L N N Q T Q G T N Z X S H N P F Q Q G ~$10}910J$~ ~ O G F N N Y P R K E I N M O W P E S T K L F V O K H O Q R P C u!/#~%~#q!  e U J Q N Q W W Q S P N I D L N V K J N T S X O O P O L H Q Q K H T Q U Q M O R D Q W V I O N ^ I Q P M ~# *~0p*~#  ~ H R H J N K Q M N R N R J Y M U K O R N S H N K X O M S P J O R a ~!  ~ d P O I M L Q T E O P L K L Y P T M P N S U M N O V Q W P G T T S L N K V L M J N N K P O R P O H P J V R j! # $~# !  a G Q D \ K S W O Q V T T V M V N N K H N S S P M T N N Z N T O R K Q N Q U O M P M N S Q K R T O I V G N Z L J V S P T U R H U N H J Q W R J H M J L I B O M L D L R L I I G T T B M ^ ~!  ~ a Y P Z P G O V R T T F O L S J H X N Q F Q L F R P Q G N L K H M K T M O P O J W P H K M N M M K @ R X P O P P P P [ S I S M M L P K K M J S O O P \ Q S O R M W Q I Y W P Q V H M M R L P W U O S M O J W N I V L U N K K M K O V G K S U T N O M J K K T M T Q J K Z T M O U E P U H P R N S E W J T M N I H U K N W I K M Q P K W G T I M J L T L W Q C L R R V G Q J T L M [ O V R Q W Y O G G S K M P I N T L R R P R M M V T Y P N S F M U U K Q U Y E Z H M R J R M V Q Y K M N X H T V M K U N K P P F J S R R L Q V O S O Q V V J R P I S K F X S Q M Z V W S I W I X L C L R Q P L R T P M O Q T D N P O H R Q M P N T M O L P J M N P Q U V P O G K B R N I N N N L L M K M W V M J O I \ G X P M P P R @ O J S X N N T W J M T O S N L L J T Q Q L S G P V J N K L P M T K K P T R R Q W O M X J I P T P K Q M K T R Q P V H H J K H H M V U N O P X L K P K R Q P F K J U S V R R N N O M L K N M J N L N O U V P L O F T P S H F O J L M M N L O K L Z R R N W K X N S Q O J G M T P L V R P Q N K E S O Q O M K L Q K O T H M P T U P M J U U G J D Q V Y O Q K K R Z R N O L M O P L N M Q R O J Q R O P F R P B S L S Q T N V Z F X H K F K U N F O U Q Q O L O L M K L _ R P Q N I T U I O H X K Q W J L K H N E N K U J K P T U H F U J L P T V M L R N V N K F R K G K N N J I L T J M O J S U L R Q O I N T M P O O J F P P O T J R J Q K G F N K O N O R S R M R N L H \ S X N K N I I U P U K S G L T P Z L G B R N T Q T U M O M X U X G N J W I S T M [ M N K P O V M O I K L N J W O V S P P K F Q I L O I K N R S ^ P P L R I W N N O O K P N M K N V Q R L N N N O J L D S P V J U R ^ O N N Q L S P M K P N O [ J J V D E W R N V N N H T P K M F O P U S P P M R I V K Q P N P X O M O M Q H R W P P J X K M L L C I S N I O T b H O P N O K P Y T O K J Q P M N S C O Y Q Q I R O K K K M M P X Q K P Q P K R M N K R K P Q P O K Q H M O T N S I V N R N M R N N K R N N R O K M P J N X N U S H Q N K O M O S Q J M L O Q L O R P L O W L R U H N P Q X J I F R S O X L R C U C T S N J H C N I H M K L R R L P I K V X N T J L U Q R N K V G Z K S I T W R R S V L M M O O N O K W V S N M I J N I K S T N O I O K R M Q P B S G V V J M V M F X S R O P T O T S H M S P P P L S L O I L L Q Y T O F Q M P E Q P G R L M O L W O P S L V P R K O T K S L Q R O P P Q L Z M Q R N G P Q M S G Q N P K V O S P G O N N M L Q K X J Q R K I L S S G V J N K L B P M V N E L [ G H N K J Q Y R T L O M L F K J R S M G R M X T P L O L R C Q M J O U I Q I I B H X M Q Y K N P M Q M N E K N N O P P R S L I H M P N I K J R P R V P R P R Y M K G Q L Y U H H Q C W I U S P J L G E I G T Q J S I T Q R S Q P P P J Q Q Q N K R L R K W J P T L Y L S [ Q V T O L O I W J O P O L S G H H R S M M S P T Q W R S Y S M U P U P W G M J O M J N I N R V S I M P L M L R U U O S S O O S J L G O O U U S N S T R H I N U K F E L O S O T R K J Q U J U N E X K X Q J Q Q _ P M K K N Q K K P S M R K J [ T P R G U M T O O R I S V T R Q Q M O L N S S T N O N M W N Q G O A N J I Q N O V Q S N Q H O U Y N N W S V R O R Q L K N K D M I J Q O O I G L P Q P J N J S E F V P J ] J O S W N Q N P J M P R I H W O V O Z Q E P W U K N R O S Q T Q H K W Q U T E W J V T R S Z K A N M U N T M N L J O L G F L J M R G N O M J E Q P G I V H L R I J U O M L J W J H B P S M R O K R L E S S O R = K [ L W L P R N N G L F M Q N F R S E N J P O F K R L O L O U F O Y N K M K S Q Y E L N I P U U P M S J K M O M E N M L L R Z W L X M N K O R S R I I M X O V Q K M R L U T W L J I T M N N O L U R Q I L O T W N R W O R I Q H L N L G K Q L R K N P H P P F R N I O K R P P R O N S N L F J J U Z O N M N U M O S M G K L S N N P K T N M T X I P J T P J P L H Q S N W V Q L Q O P N V Q R O P P J X T R T N K L D O O I R R \ S O V R F K P V J T L K D X X N R U X M F H T N M X N N K N P X M E X T A M Q P Q N M L K Q P O M T V P N R U R K R P Q F Q S I L T Q U L N Q S T F R M K T H R Q K V E T Q L V O M K K R K V J P N J O U J K P V J H V R P M Q N M Q J Q N O I O P I R Y K H V L Y L M Z N X L O K U [ L R L R O N S M J S ? O L T L L Q L V P J N Y R S H S L P M O L N X O S F R Q S T V R T V S S E P I P T X U N N L Q L V L I J K N S M O J O H N M P P N J V T G Q H N L R P K O P V R I I S L L M I Q T X Z O L I U F Q H M J P N M M M M S R O K L M O L K O P K N D G U K M X L P L U Q E O R N Q I P Y K Q O G U S L J N I P L L T S M T D O R W R N S T R R K Q J O X U G Z P M C ] J N M M U N J J N W P S W A I N P S S U K J T K L S E T Q S G L O K T S I O K P T U Q N R V N