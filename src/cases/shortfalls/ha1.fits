SIMPLE  =                    T                                                  BITPIX  =                   16                                                  NAXIS   =                    2                                                  NAXIS1  =                   96                                                  NAXIS2  =                   72                                                  EXPTIME =                   60                                                  DATE-OBS= '2027-01-06T21:04:20'                                                 FILTER  =                 'Ha'                                                  END                                                                                                                                                                                                                                                                                                                                                                                                                                                                                                                                                                                                                                                                                                                                                                                                                                                                                                                                                                                                                                                                                                                                                                                                                                                                                                                                                                                                                                                                                                                                                                                                                                                                                                                                                                                                                                                                                                                                                                                                                                                                                                                                                                                                                                                                                                                              T O P K J N Q H [ M O W P S V R H S O R R U O U L D K Q L N O S H Q O L S P O G K F T N P N M N M X T N M Q N J C P F Q L R R J K K Q L P S M A K M O P V L Q M F L I Q P L T N V M R K O P P J W L N I R R T O R O R N N P S P Q P R L Q Q Q R M P P J G V T W K N N J T P O K O G W [ T N N W H I L Q J K L X P Q M P T S S I J K N L R P O I P M N I O M L H P L O L Q J T I U X Q Q Q L S I U H N D M P O N P K Q T L K U N M P R S O K R S O T N R V P U M S K [ W U V H S G I Q W K Q L Q L U U G K R O T I M O N L R W L E X R S P O R H M S G R M M O P P Y K I H T J O J P O N D M S S U Q P H Q N T V M R R M X V U V Q L T S O S P W T S V P K R P G V L O O N Q M H F V S N O M N I L Q L M Q K W W U N H Q I M K O F Q M L X S M J I I P R L S P O R F P L K H R J Q Q L U N ? B M S I V L L Y Q M O U O P L S O J S L F W G [ H M O U Q O V K T J W P Q R X G V D N H S H L I R S U S M M Y K M K W U O O T L Q J N O J J S K I N R F T M P S O S N P P L R J T L H M I T H I [ P U P T O S J L N I F T Q H P R O N M L M J O Y [ I K T P ? K P R P L X M I U S E U P O O A W M Q I L F Q S P Q T P T R R S L M L [ Y N H O V I > N O I Z E L N Q R K Z M I I T O M T J O R M J O Q T K O R I I R [ X D Q P B S U P H B F F H Q L J I L U K Q H I L K O T U Q P K O S Q Q N J P E M K X O Q T N H K J N L I N P Q N H H G Q O L W M Q J M K O L M O S P T R W ] N Q W R G U O Q P T I N R O L V M P [ M J K I L \ K N R X M F K S T L W L M Q S J M J I [ T J H I X M I P K P W G O Q \ O G R O J P Y L J N P S U S N N S S N P V G R L P K U P O Q M I J O M I K T G O P S H U G F W O O U P I Z N I Z V I E E G J N J R N K Q E P M K M U K I T R X T K P L P N W N G J Q S Q P Q S O H J V K R O J S R J O Q O M K O A R H O N M H O L F U V M G I U S J I O O J I I Y H Q H U S N T K S M P L T H R L R M K L Q M O W L P K W K X T N Q V Q P Y N S K L O N N S J G O S N L Q ] M H L P N P F R N S S I Q U J I U C T V Q O Q L Q P S L V K R I T I N L R R R T S @ H R F P M K S Q R T G J N M O O S O P Y J O X J K O N \ R K Q J K X M F O N L F O N L O Q K [ O T R L R G J P M U J U V I I J K N N V S P M R L I F R S N J O L N K P S Q R V U R [ Z P L N S N H O G T O Q L P P R R X R N T O K [ ~!  ~ h X K T N L S Q S M W L R L N K I J R Q U M P S U U T M J M L N P L O N M M Q Y T N V R E V G Q M Q N W R L L R M W H T V K M J N N V N S M P R E N W I T R G K N K O Q I M S O J S E _!5#N% # !. b N K F L C V K Q X Q S \ H N S G R R Z P H U U E G L Q Q B S U P P N P R R T K P K L Y N I S Q J G W F N W J Q O S Q N T M S Q N S W V L O P L S L L V R I Z L J Q S F S T U I C J ~#=, 2 +~#e ~ S U R T I N O H N N N I J V O M M L W R P E P S R V U G W N O O O P M X V J Q T M J O M Z J J N M M M K Y S Q R P P N P Q D Q T N P R T T G S N J P L S P J F J M F J O N [ S J S ~% 2 <~2 % !  X N A F M Q U V Q O L I O M @ S K S Q H D I U I V Q S O M U I Q U P M J I M Q P L L L M M Q K M Q I P B H R M R G U M P K O Q K M T F R N V N F N Y P L S L P N M P K S E J [ Z T ~#5+~2]+~#b ~ S R P B I U [ [ I Q N P X O M T T P M H J J G C V T O U Y Q H J S P H T N I P G T Q S N M S Q P R T N N N J L L L P N S V O S H N O J N X Q H M H N J N L M G Q T M T M N M R I U b! #4% #a!  b K L H K M I N M M Q J L I V L O S Q C O Q L S N N M e ~!  ~ _ P O Q R I Q Y N R Q L Z Q U N U N V O O T G T R N J C O O L N O J T C L C S R G V Y Y P R O G G T V R H F K T V R X N a ~ ~ ~ a O M P J R M P H ] Q L S ] P Q W P W O J K Q L O F R j!<$ & #~!7 a T P R R L S P S S D Q O V O F P N U L R F R L S R J O Q Q N Q I L H T H T M I H E G O N I P O P S O V R V O Q Q V M P P M N N [ F I Z K Q N J T M Q O K R @ M O F L R Q L R K M R ~$ .I5~-~$  ~ P R L K S Z L X J R R P Q T Q M J O Y F N K Q L V R O P S K M L I T M P O H H N X U Q O V P U D R P V S B I L B L I N H M O E W P R L H X [ K Q Q P G Q K Q L L O U O R O N R P V! %~5 Aj5 & !  U O R T I T U X G J L S N Y M Q J R O N K S E G O L L U V K S Q T G Q L R O L P T N E F F L U O V R R L K S D S O Q T K F L N S P S P N O F S P P M N X N L K S P R U N O K L R P ~$ .26 . #~ ~ N P J U I S K M L Q P Q R X O I P V R M R R Y R R N O Q O Y R W N Q L F I N N P P O R J N O Q S L P E O J I S O T K K I O V I N M I O R R O N L L M W P O N O T L G M U V R O K R j!O$ & $ !F o P O F R I Y N J Q Q I Q R L P O W K Q P P P J H P N U Y F Q N T Q R F M G S P I Y L J L V J L T N O L U M P P J L V S H O X Q N P Q Q Q T J S R P E P X H X L M N M N N L ] P F S U q ~!  ~ k M X I J T I H J U P W M M M P N K W P K N Z Q R R Q P Q I G R K S P V O N J Q S I O R Q X M E X T T O J M L L U H S Y N L T S O T N M H F T K Q R G F J H L P N L M K I H L O R M M K M Y [ X R Q C J O N S Q R P Q S G R K R Q J O L R Q O N F Z Q K K P O M S Q R Q O M O L V E N H I N K O O Q T M Q O R R O R L J O S H \ L R L P R N K P O I Q V O L U T P S F N H L P I F P R Z M Q R O V O H J L S U Q J N M K I P L S K J P Q E O O U K I L Y O L R J I P Q E O P N O N P U U Y Q N J M P N M N J M R K K S K L P R S Y C V X P T Q I Q E R P T Q K Q H I P O U P V U G S V S > R K R N T W S H F ^ K Q Q S V T N M D S S P S V J J P S > S M G O S X Q K T Q L R T M D Q R K E O Q L D F S K K N O V T V Q M O M I P U S N Q F U N O R Q G O L O S X R ] E M S P R T Q G J U Q Q N P Q N M Q S L S X Q S O M Q S P U N I F O M V I K F O R G X Q S S P K Q L S [ Q S N X F P M N F D O N M P N T J Q P G M P P M O S P R K L U P K J P O Q O I I I P T Q V O J R M H N P S V R P O L Q L L T U S M J R J P P L H J P N I O T K I S [ S N Q B H C L J F R H X R G U I N K L R D P J P X P M T K M I N L J Q R R S J J K H J O R W N O M W I N G H R O N N O K J L X R R S R Q W Y P L L H M O X Q K V I C I L P O I V T R K M N U M K R N S M R M R I K R V Q X P T P T M M O V M P W M T F Q M F T O P R U N Q P W J J I G N L Q N S G Q T J J W G P H U T M Q X M Q R M G P V J J O I W R Q W S R N Q O M N K O O H M G I P V Q V R J X Q M R V N P Q V O O P K M P O R G D K S T S N M N K K Q G V U M U C O N J S W M L T O W K L M H M M I I U H N T S M R L T N L P P K M M S Q L T K J E O I K P W M T N Q H L Q P W R R S Y N T T T J M W N N G M M L K R S M R X M L E S M L Q L L T O M R B K N H J F M M Q T H K M Q Q P O N O Y D N L M H R Q J G T N V Y U Q N R F R R Q O J Q O W W P M I U M L P S N Q D N O J V M J Q N Q N N M L R U X M O M O Q W V N O L K P S U S O S O Q U R I Q Q R W V O C Q M O O Q I X \ S S G U S Y I J R X N N W P L Q T X U R G S S R M M V V W O R O P K H K G K V M O P H P J N T S U M N K P H W K L I K J J V E L V I N Y [ Q S T H I K I R I N J N K J M S V R R P X M P T I K E N N M P P X Q N X S P V I S I L V M Q P S P Q N H R O P V J J Z P N Z M W R P V R T K Z P U N O R ] P N N T J S L I L Q O Q O S U M N P N P M Q Q N N M S K N N O O J I J I N N L Y U U R M H J W H L Q J T U P O T J H K K P M P H N T R F L K M O P J M N O T L I N X L T W J T H J K P O P I P W M S J Q S O A B [ L R \ I L N U V T P R O V M L U D J T R M O R Q J Q L G O K O Z L L Q L P O S T K Z C R R T P L N L R J R N N N K N O U N F S S U L P S Z L Q N P S R M P S H H U T R J V T I O N K S L M H S Q P I Q V R ] H Q P R N J H M P L E K H P X K O Q P K O P J I S M T O S C J I M R O Q L R P P I \ P J O U S Q L Q L V K P U T G M I I I S H V K P P P M K H R L N R J N M L N P M P N O O L L Q J H S N O P F H M X N K J T K Q O K D N I N G P S R P S I I U J M K W K O O P G P S M V M U N P L N L L Q [ N O M L M M [ U I V O M J S U F \ H T L P V Q O Z H U T T S N G H R R P U K F U P J N O I H N S R P U N Q K S R R M N S U S M U R G K P M R P L L U Q I V S M M I O U J R L R O K F V M H M S Q G P I P P P J H G E R P P F T M Y M O P U E S U K S J K U K R P N T U R O N R F F V T P O W N K G T N I N H W R P R O H U W L G S N O I R T L Q I U Q N R Z K L ] P R K V O W M V D W P N T V S Q M O U O V J M O S U O K E G M Y Q V E N [ N W M O N O N L O K Q G H J W N O T T M P K S S P J M Q I M V K Q R F U E T G K F I M M P O O P Q S I S I L Q Q F I J K T P M Y P U R N U Q V K R M X B M I S H R O Q U N @ N O H K Y L Q J X Y M T I O N U K P J L S V D V Y N Q S H P I B P O H M K N L U S T Y S K R M S P T R Q P L P Q L F O N J L O K K Q E S I M J Q R T N N L Y U D I D R R W O X S N \ S L K M Y E I F V V O N N R b ~!  ~ f S L M T O S M J U J P J S R V F I P S W O P F G Q G O M Y Q N R X N R M J P N O N L O Z N I V M S X U N O K \ [ P L W S I R M L T Q L S T L R K O N S N X T V O W M W O M O S Y Z Q W!$$ %V#_!  \ X P T S T V T J N H X L \ V I I L O S N O K X P V O Y Q S P N S J T B J K V O G R E Y R S R D Y M R D W _ ~ ~ ~ a T S H N Q Y V R J Q D M C O X H N T P E T E P V N F S R U U K S ~#~- 4 ,d#~ ~ L Q R S F S R H H W O L V L P O T I G Q Q O K R O J K J U O G S L Q R Q H O M L L O L J I Q N K T ] M j! # $~"~!  g P P O S L O M L R X N G E P G A N K P N G U N S L S M R X N W! %S4D? 4 %^!  X Q T O U O P R L H K N P J K P H D N T M O K J W I H R N U Q N E I L P Q O K Q [ R W N P W R V T S S ~# *~0~*~#  ~ P L P I P [ O I U I H N P R Q S L L Q S Q N O V O T M G M N R ~#~,~4 - #~ ~ Y O K M L N L \ T H B R G L R M L W O N S N Q U M G K E P U P P P U K F R L Q N I M L P H M P L O R _ ~$h0F910~$i ~ R R Y H M T O K M Q R Q T M T L K N M M T Y Q S N J K N L K G `!,#~%m#~!  o T Y N J V R K I O V M K L S [ V I O H M O N W P H R Q K K O U S R T E U D L S P N G M L O H F T T Q J ~# *~0s*~#  ~ X O R N R R Q Q L O J K H H S V I K E L Q K L T F O H M L L S V e ~ ~ ~ i X P O D R M O M H G O P L P H L P H O U D M G K L L L M D T O K W M N M J S O J K K I V I R N W Q P F R `! "~$~# !  ] S N K P [ L Q E U P R K L O G O I V O N P H R R L I Q P O Q J P R W Y Q J P R N M G I M S Y K I N S L P T O W M X S N H Q Z H N J M N W Q Q Q L I M M I P Q A H L T Q P U L V H V G \ ~ ~ ~ _ Q R M I O P N T S X Q K P K L P V N E K Q F P O Y P P O I L L S L W Q R ] Q P N P O L N Q G O J O J M V K M U N N K N U L X P O V F G K G G K O Q O O G P L D N N L J N V N C K R R T I V Q \ R K N N V W V N K Q I M P C R E N K Q S Y I S J P I R S E X Q N M K I O L S P L I S Q O Q Q L L T H L R ^ X K F J J P L N X L P N \ F T U O [ K N N O M H Q @ O T P W L N M P K O I F P [ L P S R T G T N N P N R O H M J N L V P K M O G O O V T S H P P N F U A Y G T M L J Y K N Q O W N P P P L K K O N O Z T O P Q U S P M R M P L \ Q P P K U U E R W J P P N M J I L P O N O O Q Q I R U I Z L M P Q O O K B Q W L V O S M I P N N L L J L M L V P P P Q V R W N N O O L K P K P M Q P I M F O V S R L J T H Z M P N T Z J S G K Q T S P L Q I K S K W Y K X N K [ I J G X I S N S O M N M W P R P P P D O Q J U O I O K P T L L O V Q U [ M Q J P P R R R H I Q K G P H L V Q O Q T Q T J Q R L P S N W L L V Q O P M O R L X N L K E S L O V S S X I Y H M O H O R O P O M M U E N T T H K V P N Z F Q I F L I L U J T G D V R W J F S N K L Q K P D O Q H O N P O I Q T O W Q O V S S V O R O N Q N O K K U G P G N I P N P M J K P Q E K ] M P N S J P O P E J F N M J M F M H S \ O Q H O P I P O K O O M V M O H K L B M H M Z O R N O N L G R R M M V M P H H O M O U R R F G R M Q M T V S N L J R X D N N R M P Q O O L M T O R B Q L K I N K N S Y Q M R V S U I P I R L L N Q N S Q T V M O X M M N H D S K I V T P O S J O X R O Q J L T S M V Q K R T N Y M P Q M \ J B P P S F O N F N G N U L Q T H O L K H [ N M S J R Q P P K W U I N M R L K T H I P R U N Q T ] H M G M Q V O M I N V N L T R K U N Q K R W D K P J [ K Q O I H H S G Q Q L W M M J O T J G D O G P O N R H O T P J H P V R R N K K J I J N M R O P N M H Q I Q U N N L W J M E H S Q Q M H L Q U J N K L S O Y T U W N W L T M F J H N N K O P S Q I Q T Q O O G O M J N Q O M L X M E V R T T V L T Y J K M U F J N J T N J R P P K R U M R L Q O X Q X P O T S J I H M J K L N J O N F R M X N R N O Q K Q E O I M L K D P L M N O G I X M K L G G L Q J H U N J M O S U O I N W P D O N M N V U R K I O F R O O U S N S N O O X V N P R M S Q S N T M O Q O O ] L W L N M K N P P G W T S C V P P T L V H W R I N O V I L O O R S R L M O R I N J O M S R L N L S \ J U Y Z Y M K T H U M M K H B P S L L P M L M I P K H L Q W M M N L O U K G Q P S L S G F Q L F Q Q L Q U P N R H J I N K N F N K Z N O P U N X Q M O R Q V J M T Q J O N D U I K J R P S ] Q Z R W I O N U I R U M X L M Q J S P M C L O S S G O L W M P H N P K S P O S F N C P H Q J T Q L K P R M L S M E N J N H T J G J R S L O M M \ Q Q K J O J L Q K L O W O U S Q R S E T I R V J N M U L N Y Y G [ N N U T T B P J N G S D L S V Y J N O O Q L J L I R S O X P P O O V P P T S N N O X I E F L V W Y P T R K J P L I P I I U L P O O S V N W N T W Q R U S W J G H S U Q I J O L L V R N V V [ L X O L ` O V P L K K S O S R P W G M P ] J J I R P Q P T N M L K Q L L J Y R H S M U L M Y H R S S L L S H T K Q R S H R Q D H O G Q W R Y V R M N S J O J O T J S Q L Q E H M J O V T S S S O P L @ M O R L F I V O R K O Q N J W S N K X R T O V Q S S O M K M U P R R P D K P R J P H I L N P N K R O H Q O M M J ^ S H J S M P T U M F R N M T U M L R Y Q L Q O O R T W O J T V I L X T J J N N I T U I V X X Y W N O T S G L M V D Q T O R J I O T I O N X H L N S Q L I U K T L P R L O O P R K K M O M Q F O S I ? K Q M L L L N J K P H O K [ G H N S O J K T P J I L M K O O X V S O M T S Q T I R I H U J R Q O R S O K O R M S U M L R P L M N T M U Q V U S Q E J U T M [ G Q R Q M M L Q V L C K L R N U M O B P F L L E V V K M J Q G S O [ N Q P V Q G P I O M N S R J R J R U S Q J N G Q T D P I P M K O C L M J N R G Q Q W R N S P F R K N O S X L L P Q Q O H H U Q R N P P P Q L I R R S Z H D O O H J R I T X P B Q M T M K N K O K R H W K W Q R K U T N I M P W L J Q T U K S U L X P K L M N N F M S O U M W N L J X J R S D G V S O R O O O I U I O K O U G J K L T Q R J N S J O Q Q L S P V I L U Q M G P Y O L S U K Y L Q M Q K N I N V J D T R U F N G K H F G Y M S G O V I M F L L M Q N M H K P U S T N P X J R M O M O J Q G T M L F S J H P Q ] P R W G M J K J U N V R M P L I O M N I W D U K J G H Q Q ^ J W X N O C Q J H S S I R M U O R J M J N T W R R Q G K T S O K P E K V L P U P Q N O N N S T J S W G N R P F G N L R O T W Q R F M L K G N S T R O N N R S I N U M R P O S S P Q X O J O M U T S I W W L L Q N [ O T P Q X O W W I R J K S S N Z I U P N Z O M H K K P I O R O H R G M Q J Z K U E K V L M Q O K