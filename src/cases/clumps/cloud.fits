SIMPLE  =                    T                                                  BITPIX  =                   16                                                  NAXIS   =                    2                                                  NAXIS1  =                  160                                                  NAXIS2  =                  128                                                  EXPTIME =                   60                                                  DATE-OBS= '2027-01-06T21:04:20'                                                 END                                                                                                                                                                                                                                                                                                                                                                                                                                                                                                                                                                                                                                                                                                                                                                                                                                                                                                                                                                                                                                                                                                                                                                                                                                                                                                                                                                                                                                                                                                                                                                                                                                                                                                                                                                                                                                                                                                                                                                                                                                                                                                                                                                                                                                                                                                                                                                                                              O M X Q Z J N K K O L L S M L G R I I M M S N Q L N V P S I T J X N O S Y I P N g N N L Q X I T M O N S O R R O M P P L V U R L G U N P Q H K N Q N Y M L T C Z M W L K P N O I U A P Y N M K M T U N M R N Y Q T \ T Q J O S J P H S V H P U L W O P P N J Q Q R M D N M V N L P P R L P X Q U Z I K K L M Q T [ T L J P P R N S X J J S S H F P U J L L J R L V M N P H Q S G M P S N D N W P M J M S E H Q P P S R Q L L P L Y I X P O J J P S W K U J M Q B U M P P O C L [ K P J N J G R M P X P U O O U L M N M T Q K O S U T M V O V O K J U H J M M R R S L M S J D K U R X U O P V O L R Q P P S K M R R V L V P Q R Q > P J N N N K P N L Q V L P Q K Q S L G V I R M R K Q S V U H T O K C R T O U T R U P P Q V Z N W R P H G R M T W Q F [ M V M T N ] O O S T P W G Q C G K I M Q H J N N O O J L T L K L T Q L M H T N M J U S M M I I L M Z U N T K F S V O N U Y J T W S R N Q I E T G K R P Q U I N P L Y T O U M U L S K V I T N S R W J U U T U P J N O K N I W J Z O X R U O U R P P X C K Y M W P J K L M X V N T J O L P J R R S U Q R O Q L J N O P V K F Y B V X R S M O K S S P S J H S P M L J R K S P H P N O N K R E O W T H T K W N I N I U O U O Q O J I Q S J V M T O H V L V O F P T Q F \ K M ^ P T K N Q P @ K O H Q L M G Q V S K ? S Q R O W M W M P X S F V I N V G O V U I Q Q F R L G R \ I P M O Q G Q O P Q R L Q R O M U I I U O N P I O R K Q O P L T R P N R N O O P P R N Q E O L R M H S N P P M K O K R X V P P K M S V K Q W M N T \ I O M P K N P K J I R S T Q Z P S K L L S W P Q Q T N U S R M L N M J K L M M P L R O W M X T V S T L U P H C U I Y R L R T J R V P X T P Q S O L M O J K Q T N Q T X L X L H T P L N O M U I M O N L K S W S W I M ^ G O M E N Q P S O U O S Y [ N O R R Q K H U L V N N L K T T L O O Q T D K O R T S P S V M F S Q T N O N O X I M J N X L R O H H P T H L T Q M K D N S P N N S R T L P O M M P R X V N P R I M S N N Z T Y P Q L Z D Z K S O S O M R N M [ M V P R N J K N N O S X K O M Q M U Z V O N J R O E L J D W M V J J S N O I R M T F P L R E Y U < Q I [ S P P K O N O R H P R K Q Q O J T R K N J V S L M W O O R R G N M N S Q K P P P T O M P L F G T L Q V O W N P U I Q R H N T O O H Q W L M Q P P N N P U J N U K L G L M O F M N R O M W O M P G P J L H T N O M F L N P O Z O O L M Q P Y U R N O J V N J G N N V J Q M P B J T M P N U P N T O P K E T Q O N L U X T O J M N T O S T C K T O R T G K Q N Q L Q I Q U R R N V M S M R Z F X O T H U U R M P N J W O O L E U M Z R I U U F Q X R S R B T O N M M T W L M O U R Q J S S R T W R G P P Q Q P L L T P E I O U P P M O J P T J N P M L M J H V O F S ^ R N M P J Q K T D F N L O V O ? V P G F S R I J P Q L J N T C J U I N R Q N H S H O O P T V J H Q J Q O W N L P G K R K R U N T G N P H I ? J R X O S F H P R J J J K V S J B O T M V T P N S A O N O Q S O ] O P N Q U G N Q U Q U N I B S N E N V S P N U W O W M Y L J M O Q M N O S S U N I V M R C I Z S P R O V K Q P G R P V P P [ X I R J S I Q O H L H S R Q N O K N H K S K O E Q L E Q O N R O I H I R J B U O M M R N Q T O Q P K I M Z O I M P O O H I M R L E L L L D M N V J J R P L G J O L M O M W K N S N V N J G P N L P F I L O L L V S G U M S R V O R S U N T G J I R M T P P M I T K K P K J M F D \ N M T S I [ O O T L Q X P B P Q G L U Q U S K P Q R O N M T L N G S D R N L T L U V M M G X W Y L T Q M Q K F T G M R T O O Q S c N N L Q L R L O F O W N X P W O P R N K O F T Q P Q N H U O P N Q V N M M Q Q J H N U G O X R O M Q [ Q V S K M M J H M S O I H D H P Q K J K O O V K R M S L K S S Y T K M N J O V G T T W R K \ V T H L P P J A I W T M M L P L P M M U L J P O R Y N G N O V N Q S U Q P U R P Q L K L O J E Q I Q L K M P V R R H M S S U C J N Q D U L P H L N J U N P U P U N J N U L N N O P ] W Q T T N V O ? O G N R P N T L L R C M O S P C T T T F L G L X W P N V R N S K Q P L K N S Q S M S K R K Q L K F Q O Y L J O Q H T H Q U O Q V H a N W P P J V W O Q V L Q Z B P P E N Q P M R P G O P M J L U O N O R L P Q N J T L G R P Z _ P U K H N R H R V M U Z X E O Q O K P M Q M Q Q M Q O T S S Q L P I L K O R O X T R V L N G U O Q O G U K N N M M Q O R J K S N P Q N I P N G M N Q N R M J T M K N L K R V O K U L K N H U S S [ R O X T E E N O L O O O L O O R N I L U R L G J V P I J N H J Q G M W O L M M L T V Q M T R N I P W P R R L M M U Q Q K O I M U V M Q T X P P V S Z P K L T M O M T O N N P R K P I Q S S T Q R O S F Q M P U Q Q P S T Q S I U N H H K M O J W [ L @ M Q R I Y N J P K J V I N V M W R P R N U R O M S S L M K L W S J Q C F L R J M R J N R S P U W I M W P R P S P S R Q E V L Q K P J K O T S H ^ J P I Q Z T O M M P S P O K ^ S S K O R X J M P K S Q T I Q T O L K M V N P Q N J Q Z T M M K U N Q P V O S P J Q N O W U P P R X H Q M M Q O L Q I S J N M L L P V O Q Q U N L N I N T R K J L M H R Q J L R H W F H O Q I N H U I F Q J L T Q I X Q R L N L Q F P J P S U I I N V V T I X N M O K I P O V S L U R J T Z R L K J Q R P B Q Q Q R X M N J J K N V S L Y R R I U O L J P P M X F Q S U T V O U R P O O V D R U L S Q L J S C L P S O Q M H W S R H X M J K J O I M L K O P Q S P P R K M K [ O I T T Q Q O S V R @ H I P O P D M T J N W J S Y O M V P N L S S U S U K L Q K T L M F [ O O J P M K I X Q U P J M U E P R O K J O Q M M N Q Q J O O O U M P J K L R J U P I O R L P L K T M M Q I U N Q R M G R Y Q L T \ N R I F L V O V [ J M W P U O S T Y X R J M W O H S T Q T S I N R R K J M X R J Y M W R Q H Q J I Q S N S T P R N H O P L S K U L R R P N N P Y O Q L K Q G L I V H R T Q N P M X J J G R N T P H V N Q L N K L L Q L L X L N R N S X M S K O K R X L S N Q M N U L R J I [ C N K M L T P S G [ Q N U P L ] P H S S Q T R Q T T \ M Q U K J Q Q N H T Q T T U R L P U K L R Z Q J P N F E O K B I U K P R R Q L V O M O J N R E N Y J P P O M Z W X S T V M O T D T S W X M P H L [ P R P P O P Q O M P U N G K J Q Q K X H L W H O M O Q J Q X O R U S V E J K K K Y R G N W T K S O Q L Q M J L M P Y S O P L O O U N R O S K L Q R N Q O T L K O Q O V Q U I G U M R R Q L J K O J S K V Q K N V R I J S T O M K V S N V P N Z M I K Q P P K P N Z M Z M W K E P Q M P O G V H O N M D N F M K Q L U J P S O R Y M K T N L P P F L Q W Y P L N S L W W M V O M I P D P Q P S M O R N R N P Q V R I K I J O M J T L O W K N S I G P Y L U @ L I R N L O T O ] M U Q I R O R R I O L K J M O R T K Q B S N Q L R R I O O J Q K P T O O N Q R O J N L T P Q U M O Q H I O R I L P Q L W O S H O K R R R Q V O K S X P \ K Q H G R S R S I K L Q P R I N V L Q S L P P P P V J J K K O O T O U M T Q O M U M O L K P T Q I N S J I R V J N Q Y L L L P R R ? T L I R M I N O F U P K F R Y D O Q S K O K J S G J W S L K G P P N K W S P Q W Q N O O S U Z Q O N P I W S H U V R S X F N R V S P U U M Q K S Q K M L R G U V G R R I P M L S R I P S Q T G O N V D N M O L P M P K R S P K = P O M O R N G Q M I K L O M I Y Q S I M R H R T V V S K K V N O N L W V U W P G R O Q Y D G E Q L J T K O D W X P M F O U \ I S P N P X C T N L K J N I J R S U L L J T H K N P O J N R Q M S Q N I X L P L S Q P G F O G S K P S T O I P O N R W K R Q L O N T Q Q G W Q O W Q Q Q Y M I I I I T L O N J H T I L O M E O T W I J K I U S H X N M K D Q V O T T T H N B E N W S L Q H X I O J L O H O Q O R M M S V R Q R Q D S M N N L Q L N M H R Q N I O U U Q I N N I O K Q K J K V M L U H V S P Q T R O V Z I G X U R T P M Y M N N R V J V W S H M G L M J L U S I Q J G P A N K U S D P X S K M J K M N R T O R A N S Q M M K P M Q Z Q S L V M S G L J Q O G J J N L H V L Y T I J P K Y Q O P T Q M E Q J M Q J M T Z O Q X S X S K Q I O J K E R K U L K J N \ Z ] G S K P L S N K W N O L X V ] P P U H N L A R X L M P K M U V P R O V K X L M X G M L Q W L Q L L P N T L F I P K N R M B S V U L Z M Y R X H M K T Q R Y I L P S J M O U W V O O S O S S H U R S P P M G P N F N L T Q V Z O X N K T G I M U O J T U Q B M O S M N K L P C R Q S T [ M I N X K H I L P M I Y L F G S M V J M Q O U X D M P M J H I I G N Q N N U M J Z O T R S K K V L D H N K U I P K L K L N R U J V N M E N L Q V J C H K T E Q O W N R Q P C T P E O P _ P K F N T O M W U N P [ R N R V T X M W S K G P N P V F Q N O J M C Y M S V W O N X Q N K N M N O V I J M J I O P M J M Q T M O R X N H T O G J S X S N N M N Q L P T R W G E P L U R M D I N N J W I M R M N T M J R T K S F J T R E T V B N Q V I M Q Q V K T T M Q S I W F O M U W N I H M P K T N _ K W O T G ] V M J U T F L U I P H X O J L O H J O J ] J G R U T Q K J N V I S Q O O M K R N Z U H I M T O K O O O Q N S O Q M M I M X Q N K J H O N T R R P S V Q S O K T K I M P R G N R P K M Q S I N P H Q T R O K \ O T W N J D I P L R I R Z I N P N T T K U Q M T J O S T X Y F T O H S L R S K T I M M R S Q F M X H J Q M [ M P N M O U P P Y P J S K L G N P H H P K Q L Q O O R K J M Q K X N P \ U M T W V M X M N N C G N N J Q Q M P Q L M K P R R J P I X R K L P P F L S Q P M S L W L O U R Q L T W O I N Z R O J Q Q T M Q V Q Q L F O P N G O I R V S V L O P O W P K P O V V F U L O Y H R M M M G P L U O G M C I U N L S N H N U Q Z N F S L F K Q T O P K I J Q U N O M N H L R P P P N M R X S Q O J F P H P Q R L H L N N Q T Q G T N Z X S H N P F Q Q C K D R L N R O K G F N N Y P R K E I N M O W P E S T K L F V O K H O Q R P B Z Q M \ J D O T J Q N Q W W Q S P N I D L N V K J N T S X O O P O L H Q Q K H T Q U Q M O R D Q W V I O N ^ I Q P J K R R Q Q L O E R H J N K Q M N R N R J Y M U K O R N S H N K X O M S P J N P K ? W K N N O I M L Q T E O P L K L Y P T M P N S U M N O V Q W P G T T S L N K V L M J N N K P O R P O H P J V R U J V T K O N F Q D \ K S W O Q V T T V M V N N K H N S S P M T N N Z N T O R J N I M T O M P M N S Q K R T O I V G N Z L J V S P T U R H U N H J Q W R J H M J L I B O M L D L R L I I G T T B K L Z W E O W P Z P G O V R T T F O L S J H X N Q F Q L F R P Q G N L K H M K T M O P O J W P H K M N M M K @ R X P O P P P P [ S I S M M L P K K M J S O O P \ Q S O R M W Q I Y W P Q V H M M R K M R R N S M O J W N I V L U N K K M K O V G K S U T N O M J K K T M T Q J K Z T M O U E P U H P R N S E W J T M N I H U K N W I K M Q P K W G T I M J L T L W Q C L R R V G Q J T L M [ O V R Q W Y O G G S K M P I N T L R R P R M M V T Y P N S F M U U K Q U Y E Z H M R J R M V Q Y K M N X H T V M K U N K P P F J S R R L Q V O S O Q V V J R P I S K F X S Q M Z V W S I W I X L C L R Q P L R T P M O Q T D N P O H R Q M P N T M O L P J M N P Q U V P O G K B R N I N N N L L M K M W V M J O I \ G X P M P P R @ O J S X N N T W J M T O S N L L J T Q Q L S G P V J N K L P M T K K P T R R Q W O M X J I P T P K Q M K T R Q P V H H J K H H M V U N O P X L K P K R Q P F K J U S V R R N N O M L K N M J N L N O U V P L O F T P S H F O J L M M N L O K L Z R R N W K X N S Q O J G M T P L V R P Q N K E S O Q O M K L Q K O T H M P T U P M J U U G J D Q V Y O Q K K R Z R N O L M O P L N M Q R O J Q R O P F R P B S L S Q T N V Z F X H K F K U N F O U Q Q O L O L M K L _ R P Q N I T U I O H X K Q W J L K H N E N K U J K P T U H F U J L P T V M L R N V N K F R K G K N N J I L T J M O J S U L R Q O I N T M P O O J F P P O T J R J Q K G F N K O N O R S R M R N L H \ S X N K N I I U P U K S G L T P Z L G B R N T Q T U M O M X U X G N J W I S T M [ M N K P O V M O I K L N J W O V S P P K F Q I L O I K N R S ^ P P L R I W N N O O K P N M K N V Q R L N N N O J L D S P V J U R ^ O N N Q L S P M K P N O [ J J V D E W R N V N N H T P K M F O P U S P P M R I V K Q P N P X O M O M Q H R W P P J X K M L L C I S N I O T b H O P N O K P Y T O K J Q P M N S C O Y Q Q I R O K K K M M P X Q K P Q P K R M N K R K P Q P O K Q H M O T N S I V N R N M R N N K R N N R O K M P J N X N U S H Q N K O M O S Q J M L O Q L O R P L O W L R U H N P Q X J I F R S O X L R C U C T S N J H C N I H M K L R R L P I K V X N T J L U Q R N K V G Z K S I T W R R S V L M M O O N O K W V S N M I J N I K S T N O I O K R M Q P B S G V V J M V M F X S R O P T O T S H M S P P P L S L O I L L Q Y T O F Q M P E Q P G R L M O L W O P S L V P R K O T K S L Q R O P P Q L Z M Q R N G P Q M S G Q N P K V O S P G O N N M L Q K X J Q R K I L S S G V J N K L B P M V N E L [ G H N K J Q Y R T L O M L F K J R S M G R M X T P L O L R C Q M J O U I Q I I B H X M Q Y K N P M Q M N E K N N O P P R S L I H M P N I K J R P R V P R P R Y M K G Q L Y U H H Q C W I U S P J L G E I G T Q J S I T Q R S Q P P P J Q Q Q N K R L R K W J P T L Y L S [ Q V T O L O I W J O P O L S G H H R S M M S P T Q W R S Y S M U P U P W G M J O M J N I N R V S I M P L M L R U U O S S O O S J L G O O U U S N S T R H I N U K F E L O S O T R K J Q U J U N E X K X Q J Q Q _ P M K K N Q K K P S M R K J [ T P R G U M T O O R I S V T R Q Q M O L N S S T N O N M W N Q G O A N J I Q N O V Q S N Q H O U Y N N W S V R O R Q L K N K D M I J Q O O I G L P Q P J N J S E F V P J ] J O S W N Q N P J M P R I H W O V O Z Q E P W U K N R O S Q T Q H K W Q U T E W J V T R S Z K A N M U N T M N L J O L G F L J M R G N O M J E Q P G I V H L R I J U O M L J W J H B P S M R O K R L E S S O R = K [ L W L P R N N G L F M Q N F R S E N J P O F K R L O L O U F O Y N K M K S Q Y E L N I P U U P M S J K M O M E N M L L R Z W L X M N K O R S R I I M X O V Q K M R L U T W L J I T M N N O L U R Q I L O T W N R W O R I Q H L N L G()%_ L R K N P H P P F R N I O K R P P R O N S N L F J J U Z O N M N U M O S M G K L S N N P K T N M T X I P J T P J P L H Q S N W V Q L Q O P N V Q R O P P J X T R T N K L D O O I R R \ S O V R F K P V J T L K D X X N R U X M F H T N M X N N K N P X M E X T A M Q P Q N M L K Q P O M T V P N R U R K R P Q F Q S I L T Q$w#? N Q S T F R M K T H R Q K V E T Q L V O M K K R K V J P N J O U J K P V J H V R P M Q N M Q J Q N O I O P I R Y K H V L Y L M Z N X L O K U [ L R L R O N S M J S ? O L T L L Q L V P J N Y R S H S L P M O L N X O S F R Q S T V R T V S S E P I P T X U N N L Q L V L I J K N S M O J O H N M P P N J V T G Q H N L R P K O P V R I I S L L M I Q T X Z O L I U F Q H M J P N M M M M S R O K L M O L K O P K N D G U K M X L P L U Q E O R N Q I P Y K Q O G U S L J N I P L L T S M T D O R W R N S T R R K Q J O X U G Z P M C ] J N M M U N J J N W P S W A I N P S S U K J T K L S E T Q S G L O K T S I O K P T U Q N R V N Z P P V M U U O K L K N Q O O Z J R R N L U R I H N J K L J M J O ] N W L I K O N T Q I P O T O T I O M K Z P H I T I \ S Q X M N P K G H N O Y I V P U S U Q J N S J O R F K G U X R X M J D V L M O R V L K P G O Q Y R I R Q S R H R L K K X J R K F K Q K P O P H [ Q P M N V L Q K S J T R V W L J V D Y M S I O K O O W N J C J P M G M L Q P O N T G J I Q M J N Q K S J H I W I Q R D U L T Q L M R N R W N L N J O R P N M K J V R M Q N M I S L C G R N Z M K X E O V S T L L O W L I V P K H H I J R M M Q Y P L I R N G G V O H M W L M O H T L F Q L O M V L K L Q K T P [ P Y P M P L M N Q R J K J I Q Q I Q H U L O B M L K R R O L Q O E G S S N P N V M K M J I M I T N O I Q N P S S I I M G N S R O Q T N R P N J P T Q O I \ \ X I P N R R G M L P O F Q L O M J P J M Q R I P M M H J N O S T N S O V M I U M Q K E K X F G S P L P O O Q O S P W N J O H I R L O V R N Q K M U H N I R G N T N J V Q P N L Q N F N O K T H P O L O M M U N M P J I O T K T I L D E Q N E I V S R S R Q M Q P K N R V O Q V H M T L L P P Q R U L N U U J O Y G Q J P V O T T P D I J R O H K M K \ Q L S T N Q M M V V H M J M G L N Q _ O T R C M J O O N S M L P N P J H J M M O R Q O Q U U N K V L Y O T X V S U \ K M K M Q S M S C R L Q U L L R Q V N G R K N R H O X K H K K \ R A X O R S S T K N P T L R [ T Q J L P O P P O O K E P U P L K R I J T L W N T V W N K Z Q J M G P P O M V Q Q U P O H P P M H R Q I U T M J P T N Q O N G Q E P V O I O T N L P O H P J N H U L L R H S R S I U M Q Q K H P H R Q Q O V P R Q Y T L T T \ G L K O J L P R S K U U N K K O J @ U I P E \ K G T L R O M S G V G T O Q G S M H O M L W K M I R T R R U S G H T H S V I E G N W N T I K R L T K I M N N Q P K P T N R Q K W M O H N I Z O O R P L Y M T W A R N V S G P I M W T P T Q G X N E J W M V O R F F T Y K T I U M G V O Q V P N J K J P E P Q J R P L ] O H Q D I K I N H N O W P P Q O I H R T N Q F U J R O Z Y U P Q X Q P M O R X V K R M X Q T J Z Q N U K Q K K P I M N R F O N G V L V K M F N S K T V N V L P S N K L R S Q T U P N O Q M N Q W P M J T Q Q J P H O P T S T S U J N F N J T O H K M U H L Q Q T V Q O G T O G S Q N Y R J E O I K J N K P H H I P S Q M F P P J I R N P T K S P S K M U P P L Y H R V I N E T M K U Q S N S R N N L K D O P J O J L V S H N J N ^ Q S I K I M X P G O K Q T O Q S W M ] P N V J M G Q O M S H Z S L E D R W Q V H J K U O K R K O M T J U R D Q H W R R T I N N Q [ R T M N V S Q W M I V K B K Y M V H O T H K N Q L Q J U Q M P P J S N J U J L Q F L S U Q O L [ O R U E O O R R L Q T R F O R M P Y N N M L L H J I J C G L P N S V P U H O R T R N I N V K O O O M M O K Q I H S N K O K P I J U O V Q Y H O P Q X O P D T M P P N X J L P P U Y Q N V L J R G R W D V R P L H N V O M O W Q M P P I S P N R H M Q T R P T S M P Z Q S J P R G M V M H R R P L V J M X E R Q U L M P X N M F L R I T T M J L L K L P K S T N Q E W U M D O L U L K T L K R Q M R Q I T K M J O W N V R \ T J M P L N N W G G W S M R Q O M N J W S P O N L I H S Z I K W W O P K P N U N P M L I Y N R R H Q I Q M O P Y O T F Q R R P R M L J F Q Q G P S L J M P P K T P T N X S Y Q Z S K U X K I L R Y N H M L N @ Q F W K M W Y R O S O N U O H H M U M K H M J T T G N S G F J O O K O G K N M N K S S N Y O [ Q O S I V X L O K V O L K Y J E P Q O J E Q O D M L U R R R U N S X M M I G S N P Q Q Q N U Q T I P W K O O R S V V M @ E N O Y O N O I Q V K S S Q R H O L O U K P R S O U P F U Q \ S O O V J F \ J K Q S U N S U O W O T N Q Q I O W J X S V K S M M M O S O J F ^ L Y M U \ M W M Q Q L T R M N L I T U Q O Y L I I S P R S N G X V F K I J T M N V B J K M V X T W N W V Q L F M P O S Q L R Q M R M O O J L K R C U S G J Q R V N M P U O S O L O O P O O L O W P N T S N R K J P U L U H S L K I L O Y I K Y W P M N Q O V J H M U T E M M K M S K M O S Z K N S P N I H R M [ M K R N K Y S Y O P J U Y U M ] L S O M Y N P I T M U W U R M H S M Q J L R O L J M H I N V V P M M T L U T P X N R G L S S O T F U R K J P S O T C N H L O T O H Q K L G O L U K T P N H ` M X V T L V J R W O N O M X D K I K K J R K V O L _ T R M E O S N K N T P K H W T N O D X R N D H T N O Q T I P P W W I T L L U V R F I T R O N N O [ H N V O K N O S S O P Q N Q Z H T S H P U K J O K V K H G L L I T K P N R Q O O Q Y M O F P S R M L U F Y T Q I E P U W Q R H N J P M L J V K M L J P Q M O S K V L K M J N K W P P L K P O N O L M L Q S T K M Q V O M S W K L V X U I L U T S G Q L O Q Q Q Q S N L R I Q Q P U U R H L @ J M G Q K M Q C R L T W Q S O V X Q V W P V S E U X U F N U O N G L R M S O H Q J N M T S P H S J J S P W K T K G J U R I O S U P N W Q N O Q M L R N R N L P Q T E M P M P I S N Q O F Q Q K S Q P Q I M V U Q J L M N U R N \ P O P F W M T V R Q I H T H O P M O P S M N Q I R S P T W M I K O O U V Q [ J K T G O S G R M Q M P K O Q L F M J S T U V J W F O Y N O O T S U Q S N U J N Q O U Q S N Q R M M M H V H Q Y H O O S R L R Q F G Q O S S J T C X N Q U Y H S T N P R I J U M K X S K P K P M U R S M K Q J K R E P V Q I N S Q J U [ U V F N R E U M T P R N F M L L T N P M O N H F P O Q S Q R R I R [ P I L N R J X R H O J H X O H P P Q H N K R I O M R S V E K X M E K Q L F K S Z O T P O T N N N F M L R M K S Q M J R P N F B Q M P U R W P N S S Q R Q X K P M R G Q P M L C O N L K R Q M P L M S P R X P U M S W Q J N H K M N F Q P R Q N W K R P T U T P Q T Y M Q O M Z N S O C N O P M K N K N K P Q O M W N X M T C M L Y K H U T P R O K S N I K R L Q R P N V T M S K K L L T S R N I Q Q T O S P J P J G L U T M R L R J N Q M H N P P Q K M N M O I O R R M O H L Q R P L I Y P N J P O R L Q I N K L O M L M M G P R L M S L R M X O V O E ; R S L H H Q X M K P I O S G P R U V M M P O G N P T L L R L U M N S N M L M H H N N U N B X R Q Q P L S K R F L I P S Q O U U J G L M M D U R W Q O R T P T P R Q U S [ J O Q O Z T P N M U I T R H R I T G I T N K J O K K R W Q J U Z Q K M T O S O M S G M O K Z T D K L B U P L N V M G T N P K J S A M K K P T R M V L K O N K S M R L J L M Q G E H P S L W N F Y X J Q P R T N J M P R T D R O O Q K L T U J S J T R Q M O R P M Q Q J S O P N V J T S I L F G Q V K R S T H P O L I I M O R c L R T N J F O H O I X M L K K O M G R S S Q R N R K K L Z U M V P K V Q K N F Q S P M I P S J N N H M R U P I O R O Q L T M O P P N S L K X R W O U K O G O R M K L T N S W K T X K O Y J M O S N Q H X T N W P N J V O J X N N [ V Q S O T O I L M N U M S N Q I E O I N M I P I U Q T Q X M V L N J M M J S O Q T M O H G U \ T T O O Q K Q W S V Z J N S O G S H P P I V V H T O R Q L S P D O F P L N R T I K M I Q J L V V U Y F X J S J K Q M N K G I P N K Q M Q P G K M Q H S V Q F W S L P M P N H L Q X Y P V S W U J I I P Q T P V O N O P T J K O U M T N T S N F P L P S S T P M G R S Q P J S L Q U Q S J N X M Q F C M R T H U X N Q U M K W M Q X P K N P R T M N J P Z M R \ O N J G S H V R R N K K Z T J Q S R N T W H U M P Q B G N R O L I H O Q P W H S P T R K S M Q J K M Q V Q K N O W P I H Q P O X I G S O H S M N V P N U I M M I L P P L I G U M M [ I O W ` O T P P N K O H W P P O N I V V M X E X Q S O P N K J C L J N P N E N R Q S J [ V I U Q W U I O P I S U U S Q W N J O P H E P J P O M S M J d V G I V T P O N S H O P W Q E M V P H L Q K O G Y L G O J L Q T M R J P T R J H M G S L K N R C S Q G E N J M E R Q M U M M G H V H O O M P S O X Q K U P K R P F N M P K M K Q U Q T S I L R M O W O R U O S R O N S N T M N O P O Q N J O I L H M K M V M U M R X R F K U T L S X Y R Z O K O W L U P W C R O Q Q N M W R P I S B O U O O Q U H S M D I T M V W B N Y P L P Q W F N Q O R Y O O P U Z I H J S O I P K U H Q U T L L S O X R M Q K Q K O Q T O N R P R Y U A Q F H S M L V S I S G K X O Q G Q O O G P M W M K W O U F V V I L T N T R R T R O T P O P X T N T N Q M N L Q X Q U O Q Q N I J O N V L O R V U N S M F N Q L V I N J K K L I H K L P E V K M S R L L P \ N O V K P J H L S W L P M K J I O G L P U O U F U O T P M D L R O N R N O Z E H R N K P M M L S M P J P [ M V D M K T N R S U L T K F D I M K @ P M P W U P Q I O W N T U K N Q M M T N T P M Q I Y N L P Q I N D Q P D P S T P O F N [ S S S M K N U G S W N V P L M O L P P L ` K L S K U V P J U N Q O K L U S Q J N K J Q W J Q S S Q X J Z N N T M T O Z O H Q Q R Q P P R N L W S R P H J O H J I V N R U Q L [ Q O K K J L P O I O L M F N I Y R O V Z W N J L Q P X L N P S I M R Y L N V S R O L Q M N Q J O L S U U N K Q L N O N N P V L M M T X K Q I U Q P O R T U L U O O J K T R @ I J N G M T S P M P P R N P P J P P D K L L V R L H J N G G T U M S J G O O T O M N I O N Q M M G V J A D S T K N O P J M P J L N N M U I I M [ O M T A J R [ G G N M J S T T M N I S V Q R M I O M I J M M M N N J Q L K S R V M O Q M U E Q W K T R P M R M R U X L N R R O C K O P F I Y L K M \ I U W W P E Q H M M T P T O N L V O P Q O X Q T S K N M Y U M K G N J U N M L Y H L O K Z Q R T F G P R L L N R H T O E M F P A E D K H D L Q X P L P Q Q P S Q J K F O R T Q H Q O Z O U L L G T O N T H M T P [ U W I D L P Y L P W S X Q Q O U M G R N S C Z O M S H N X U Q Q Q Q O R J L T L R S I L L J H M N R J Z Q O K L J H Q G I V P S N R O U P U M J S N K L Q O O H R K N X O G S Y V S H M J D Q I L O M R R J L Q Q T J L M P Y J P H N M K R H L F J U N H N R I Q K G L N P M U M F H J O S G R I U P I N Y Z O H N N S J T K P W P P G K Q P O Z S L U S F J E [ P O M O R M O N O U S U U R K H F F O Y M Q I T S I P P J S V L U I S P H U T N Q Q H S O O O F P O L N I M U K T O S Q M K S X O O S D Q S M P H O S G Y P P T R Q J R P \ R S P J O R C R M U O K J Y G P M M J N R F H Q W P V M O N R Q N X Q H E Y L P Q M P K R P R Q E Q R T M V H L U K T R S P I P L I K O L J Q P M I N M H R P R N N L W N I V O T O X U O K V W S S M F P P N J L K R Q V A I K U R F P O S M N M L Y P T R R L K L Q N S H J T H K O Q S Q J P M S \ O Q L S K H P O S S S S G U R M H R F N B I L S N [ S L O P R N K L A I T L N L P R V N S E T N R L F E F P F E M L J P @ M I Y J K J P T M C J K P J ] T S V O K Q F K I L D S Q J H \ P T S O N M L V K E S O U O K O ] O U R S T X Y L I M R W R O T H Q Q D R U Q T J B N M P N S Q F I F R M O M L Z I T S I V O S J T Q L M Q P \ V P O S H L U I M L P R W M O M O T N V S M W J U Q L M N L X S K J F O L G I K F T Q P E X O U I V O S O N X U Q T V J T S F T L P N M Q T S H N S R I U L P N M E U P P R W N R P K A P L ^ K X G J I I O P Q M Q I V H K R O N N R Y P N K P V K R R P M [ T J M P M I R Q Y O I R P N U O Q Q O T K W K O L X N S P L Y S L J W H P M U T N S V H O E R Y P P T I V O L T M I L N W F R O T M Q R L Q L S G O T P G O R R M M U H M O N I T L H H N I V G X R ^ S O U R P L T L S X N U J P Z H I O S R Q K I O W I J J R T M K Q J L T R P I Q Q Q M S M R P K T R U M O N Q O E M M K Q S M K F M T N R K T N O G J Q T N N W T M M O N K H H R P V P P N I J N O I P L K K U M N T R M S N J P N M R H G H Q T K [ P L R L N K K S O K L N R N E J K M K M P N O D R L P C N J ^ P N P X N K N W N P I F T Q M O T K V U E Q Q P R P V R U M I Q K R K L R ^ O O R Q M P M M L P L P Q S M M S J M P L N O Q O Q Q I \ R L Q Y Q O O Y N W S O R O L R M J D S R O M K P R M J Q Q P N R J L J S F S G R R M ^ M U J Z F P L L P K R H N Q L K F S J J R P M L N Q O I T M Y N V G L Y J Z U N O O S Q P U Q Q T N H L U T K L N T V J I L K F P K N Q X J O N J N L Q Q J R Q M O M N S V I M S F L J T I R S S G S K Q O P Q P M P H R T Y O L P N W O Q P N V F N W K J Q Q K Q D J N H Q I D O N H P L R L R P G M N R N L O V K K H K O T J ] N M J M E P M M L S R P T K O L N M R O L O O N I X C V Q O H K P K M H N F M T N O L L M K K R M P X [ F G M P Q V O N K K Q J P K T R P B R T M O Q U U Q S P U D X V Y R J I P Q V H W R M N [ M K I D P J P P P S K Z G K R L K M L R J J Q Q J G L K R K O S P N I N X M O V T S N J T X I Z L M T M M W K S R J T P L R O J V M J R R T O S M J T M P Z L G J N J N T I Q L R M K O S G Q Q Q Q N S O I R H P I N H U Q J Q V O L V I T X J J R P P L G K T H V M L W P L H N P N Q R E P N L P K P Q U I P Q N Q K J H G R P Q L T R N K B R L Y Q Q Q S U P N N P M I M N L O G I Q E M X L J F Q M U U I E L N G M T P L V K R J W T U G P H L Q M W S Q N L S O N S R Y R P O W J S L N V Q S Z N I O P R S Z M P U I P L D S O W N N P Q J X R I G G T N L O O U U S I E Q A I Q H U M K T U P R W W S J N K M ? V N Q T F N Q Q R Q J S K O O Q S R L(b%L H L Q L M L Q \ \ L O F V F R I N N I U O Q M L R N J U K R B U N I Q P F U O \ V I K O N K O T P P Q N R T Q M T M S L J L Q S I F J I G O V M K Q O P N T I O T R S K L W K L N P P Q S P T P R J I P Q J W R G N L B M E L Q W P T K Q R M K Q L M M Q Y Q F P R U O M M P H K N E L P V K F P Q T I P R R L U L N J S M$L#P J T X O D N N O I R H X S V J ? K D W W Q K G S O J S U F Q O R O K U I P O Z Q G L L K Q Q P M K L D J T R L J N N K D M R R G V W I G V F Q P O F Y R O U L L W S J N Q Q H M Q Q(N%~ J R O H L S P P P U Q N H K M J U R G O I O L O S V F N U T N Z P I Q T V N R K Q R M M T Q O Q P J P S R W Y U L S T W K N W S M K J Z O F X S H S O K M K R J H P N N K H E W I G H J Q R Q J Q N S M U U W L R P Q M I J L I P X E I U O M O R R Q P K Q I M N V P N T P N F O N O I O P K F R T R K R H O R O H > U F N$N#{ J S J O W H T N L T T O H K W U R I S T S N H T W Q U P I W R E U K Y M M G R O Q P K O Q M R M T P P Q T S I R W R G I M M U M R O E F K Q Q M I O H J K V I O T S V K \ S M U Y O S K H L K M S K M M N H P Q O J O P V Y S N O N K K N T U N Q U H L W R D O O O O R T H O O R I O [ U T V W J G I S O N I J R R P K L R J U Q Q U W F O W W T Q Q N G W N M Q I R Z U O N N R Q N R K O I V J K Q L K H Q M M P D J M W Q K L F S N N L S G O N X ^ P R P M M J U O R S R O I P H O K M R R V N U C H N J S X T V J W N S H I Q N Q N Q H U V N Q Q R O I G Y P F T G K R N K Q M S P T P G S S T P R L J G L Y R N R N K G D U O P I P N Q H N J M P G L T R U F Q O R L I P I P D L Q N N N H I V S G E P K R O P O F I L N W O P J A E N K I L V F ^ P J W M M K I M L N X K T Q > J X M J L T G Y K H Q S H O T M H Q S H I W R K S T N M S J J L Q Q N N I M R L G M S Q K I M I I G M I Q L R U S K V T K O I S L N R Q N T Q S O U L M M I J M V K W Q P Q O L Q I F N S R H F I M Q H R Q K F U P L Q E U ` U N O R P Z K O V N X A N F P M U Q M X O M Q J T S W P P L Q N J Y I L Z Q S Q M N Q N T M Q W F M R R K R K L M J O Y W U K V M N R S J Q L D Y T O T T R O M M V M O S T V T S P P T S N N W O N L S K M Q Q E Q Q Y N M W Y T U K M K G K O U N P R K G H K Q P Q K S M G M R J U O P M L I Q J E S Q G J P U K K K P E E V L B J O N L Y S S Y P S T P L P L H N T N G O M N O H M U S S C O E N K Q Q M M J Q O H V N O V U L S Z S V O M Q R K L M S G O P L J M K O P R O K C K K I R Q P X U Q K L T Q T G R R G I I Y Q T Q S O G D R M O L O P S R R D O K H O R S L N E P A E P P Q L [ I M S Q N I P X H P Y L M Q N N N P P E T P P S L V N S X X T H V U I G L R W P N R M P K S Q O N J V Q R N Q V W G J P N L O V P M C O M M P Q P R R T V I Q J X L P V J K T O P P R N P P S Q P Q O Q K M H J T X P Q I O P O R N R U W H Q N R Q W V I L P N L O N V R O P V J X O H S I T @ H T I K W R Q Q P K Q M M Q Q V O L M H I O W P L H O U K O M F Q O H L N F L S C N S P V Q O O N R L S I Q U M T S L R L P H Q W T I O O G P N O Q J R U Q Q Q N M Q R J H L P M L W T J J E P T V I M G O V X O V K R S K S S R S S Q R P P O O R R N N O R K F M K Q P P S R M L Q U J A O P U N N L H S S K H O K P T J W L N O P [ U M Q R [ L M K R P T K L O G K V T M U G O O R Q P L Q L V T L L S M N K N R N Q Q I T J R Q R Q M S I P F [ P O P C Q U S I K T P S O R P F N P U L O R O M S P P T J O E M C S O Q H P D O I O U X [ Y M N O U W Q [ P N V K O I O R M M W W V O I L T R Q H L Q J T M Q P Q U [ F O M D K Q T R O N O @ Q Q P Q G K V K R M Q G Q Q N I Q J R I S V W H J S L R N B J X G K K Q Y D G Q I W D I S O U V O U L Y O H T M R K O H R \ M Q G K L R S P U S L C G Q J R O R L D U K N V Q K L P G T O M O O S H L I R R P K I L J Q K P M Y K F L G N O Q M Q L K L Q T Q T L L T L O S V N V S = A J P N M T P S T U K M N L E O T J O T T N M D L R H R I P S W M J Q M V C M N N K M D S Q Q Q I D O U O I R L T U M K Q Q U K P T N N V I P Q Z J [ O T O S K U I T I R J T E I P S K T V Q P E Y R S O R U R I Y Q E L M K G L T M X L P N P K R J Z P R N D M S I J P J P S Q T P M Y N S O T Q I \ R P P J R N \ N K U J E L P N S J O V Q M Q O P M O T V C O G K C W U J M M O R K T R J Q O O T N N I K S L R N H P I H L F S Q Q U I M S T Q J O M L J D P N ^ F P S T L Y S J S Q Z P Q P K V U O V R G I L Q P Q Z K N I P G Q Q K J W M R W R I S X W I O K L L Q R K P P S R O C K ^ Q R O S H E H X N M Q P P I I C N N K N M E I Q I F K I S D T M L U M J N M J M V O N W N L P F U Q N R P R M I R R G O M T M F Z I Q O N U U N Q G R L W K M I Q N T F P N R O L O N T J J R I R V Q N J G S K G J U W R P H N U L U O R S M K U T R M S N W Q L V M Q M Z P Q Q P R Q L M T S O N S Q Q Q N H R G T S T J M P G R O S P I R S [ M S R G T N N L K K Q N Q M O L M S [ R H S O R U Y L O J J Q O R R Q O N [ L E L T M Z Q S W K L O S O H R I J L U K P J P K U Q Q G N L J T M Q M N P G L I R Q P O Q Q J T H P I Q T S Z L V G O M R O J R Q Q M K G U O T M S N X E S N R Q M N T G S S N N P X M Q K Q L H U W G G S G N U U P P L Q K I L G Z P P O P R O V T D N S F T S R E R N R I Q M N N W F O G N Q N P I Q O H M N L H P H M W W O Q O U Q K Q S Q N O F H W O P X N S R Q P K T G N N J M O O H O O Q P V O U H S W H I S Q P V T O Q W P T P N K P M N D P O P N H L M J V Q Q T Q M T K N O M S S J Y M I J H M T T U M N J Q M S P P H R O G H U V O X O R I O I [ N C M S G L U H K N T R J J R H R V V N W S I K F F E E T H O P N X U H K U P N T S K M O O Q V L Q M O K K Q U P O N U Q Q J P L L Q M J Q P J W N T @ L Q Q R X M H V Q J Q L M Q Q B K E S C P O R P L Q O G M J K K M P Q J L U Q U I N L P K O N P N N S J K V J P V T W R T H H T P N [ Q G J U H T T C S O I P K W T T Y K E O S R O Q H Q P D J Y N U N M L J U G Q \ Q S S R M P J Q N V Q T Z M O Y N L V Q L P P S P Q P L I N Q S H J N Q R Q S H Q Q H D K P M L B Q S U O P H N M L H R J V A O W K M J Q M M Q O E Y K J I U P V T K M P L J P K Q ^ L U O P P F H N N R S T P J M L O G V L P J N Z L R N O Q S U K Q G I H N T N Q I K R T J L Y P X T S M W @ P G @ X M Q P O L H Q P G R O E T P T Q N K S P O S S L R K M K R R S M O W R M X Z S O W V W M N O Y L V N L W Q I P > V W M J F O O R N I U O V Q P N M J J R X O N O ] ? N G I S T H D W L P Q P M O N U J N I G X V N M V I H K P R P X J N L S M D M Q R S Q V Q L Q S K L S Q M R M O ^ L L T S C Q T Q U P U S H J D J W J Q M O N P J N P L N M U M M J N N L I P V Q U U U K O M U N P [ S L H F R H G T M R R T L N O C W U P M M U C M N Q P R Y S Q U Q ^ N P N S G N P K I Q J P I K L T T \ U U K M F M T R L H T L L P R N V Z N O R L G M T D X T L L H L W M S U P P P V G I S P K M S N J Q Q J P K S > Q O O F N X O O P L I V R J O S J O N F N M Q N L Q O I P R G Q O R O K V P O O S I R K N K P L K R M Y N R N N P S R L L N W R L N Y H T S V T Z U O K V P N S C M R N I V T J J F K L L V I A M V L E ] P G K I U U P K S N U H R G J D P Q J D U N S P R G Q I O N O G Q O \ U R K T T Q M M F W V R U P L \ P U I R U H Q L Y M S I M M O ] L U R U O W L Q N T Q S W L I P L I T K N H R T M L M O U Q R J R U [ N R _ K H H R R L O P R J D [ M L S J Q R M Q Z Q J T M N Q I M F W L X H C L Q U S R K F U I P L O I Q V R N A M K M W P N R K T G W R Q S F V E N R M P L Q O M T N N X Q F M R R T J P Y J Q Q L T D O W Q I M Q G \ U P L Q F W E M V S Q M N Q L N K P D Q S K K K Q S Q P V N N P U J O O J N [ X P G L O F F R P T O W I H D M M R O K I P T N N R G N K P O U T R T W T M Q L L M M N H Y K O O U M M J V V N I V G V N W H U R S I L J M N M P L T O M P M Q O F Q K L I T K I T K [ P J S Q R L G M S O Z Y K D P F L [ L Z H S N W N F L P N W N S N J O N L K T R T Q O K W S O R K P Q N O N I P O R K O M X X S N @ N S W R O X U O K O H D L W O T H M Q M M L U Q S G L L R K W V L I K J N N N E J H P M K K U F S K L U R O M T S O Q U O I \ W P J P M R N N L J H T J ? H U S K S O M N T N L T N M M O D R X P K D T V C Y K N J T N N D Y F T I J T V J M I M I J L I K K Q W X L R Q X I D U E Q U U L N S R T N K L ] P J K F P I U Q U M P S F N J Q X Y X T S S D S H R T J P I R L Q P R G R H M R Q U N U O Q W N V N M \ K S O X O O O M R N P T X L P V O N D R I H S R K X J R I P R P L G N L N D ^ P S L I J M O T L U Q M Q J R G O P U T G H Q T O I P D J K M G T R L K J Q O S L F L O M L T K Z M O M L M O L K Q Q P P P S Q Q T M O N O \ K P S L V J I S J V P O L P P D K R N J S J N A L O V L N L Y Y R K P I T N K D P O K Q Q L R R R I U P H Q R G V O X D N U H J V G S N Q S S S V W T Q R L N H K O H N O Q F F P R K S J O R R Q K M L P P N O Q T I T Q Q J R G N R O S R S W K U P N I P O Q K N X V V W O T N S J M Q S M N J J O D N R H O S H K N Q L P N R R M T Q Q T G K H P T N S T S W Q D Y R J T J T N U R I O E I E Q M R T E P W K I O N P O S R K A L M F K J S N L Q N R B P K Q X N Q S D M O Y N I J F P N C J P O U W M S C H N J R X M R K S P L Q M O K K M Y P \ K L L X N T S X O Q N R M R W U E [ N S Q G Q S H P U X Q R K Q O T F T O I N N O K Q V N M N N M E Q N P M P P T O T R O M P V L E O N G L R I P J O L U P V Q R M S H R P N U N P L J N N U K K P O O S V N S Y K R T G N W O M N P Q O J S P G O S R J Q R D V H W O M R V P Q Q M R P W V P T S T G O P U H H N R P K N O E J O H K N R L U O Z U L Q P X L S J I Q J K Q L W R M G N J R V T H M P J L F V M N P I N K Q K J L T S N O P R N Q U M Q R P L S U T J S O I U L R O U T O K R O M X L G N P C N B U Z N O M H P Z L X O K U M L M N L R H W I Z L R P Q L E P L Q K M M N R L P L W H M V N L F P R V O G H L I N K P S M K E N S P G S H Q Q S V L O U V K K P J R Y O T F M L F K R P M M Q K O M J H S G P P G X R N R G P D N L I Y T N C G J L M K X L S F U N M V I I O K R P N P O V A B N S M R L K I P M R W N O Q P M L D N P O S V M S V P K M O M P I R W N U O J I N O F M L G M ? R R Q N Q F K P H K N W M R T S L L I S Q N R N I O V K H V P S H E P G G P L R N L N N O O R V Q M L M C V U G Y S V N S P M X W H Q U Q Q N J P P M V K K K Q O N S N M X T F X L C P R R V N O J O N M S M C M W L M P J H N Q M K P ^ H T P T J S K O R J M U W U S R J V M K P P M N K Q O M Q X G L P S Z U O I P S Q E O J T R S L O Q O B O H J M M K G O T K R S R U J O W E M U O R P T O V Q S S H P P M K N K M I I P S Q R J L M K C U O R Q A L U M V O O R Q W M P J V K M K R Y R T U L T Q K P Y T M M T K K L O S U S L P N R N Z R N J J P P P S J M P Q H K R X I U T O K K L P R V U O N N Q I U H O T P P P O N U P H R P H R H U O O J M O S O P T J P M T O K J N H O R K M G Q O K R Q O T T O P T G R N Q Q Q R O J P Y L Q U S Q M L F N W N P I [ Q V S S U H K R R N N N R N R Q S P R G Q Q S M T V Y K H H K R W M T P J J H F V O N H W N Q O O S Q J I Q W Q N P M G T J T S W N R H X O H N N R L N U O I V E T N Q U E K M W U G J T N M N L S L S R M P N M P K R Q Q P V S F M Q S S \ M M E R O S M M O N M U M W J N O J N I Q I H O K M O L H J O R L O P R O Q M T O G R E R K S S O F S O J I I Q W Q Q P R Q Y T P E M K N E J J K M M Y E T R T S O J I W O O K V T X ^ W P T G P T V R L P L Q S J Q I W K P P R M T Q L P R M Q O Q Y V Q N L V L H N P T M L M W L V X L L R P L J P Q M S X U P Q R M W I R U N M S R V O R Y M Q L L V R W R P T O V L S R V L S O Q Q N N F Q S U J R O O R Q V F C K J O R S U R V E T N H L X P P R P ] J P K M J Q R M E W P I J J P H R L R P Q R L M T L I N W L Q V P P O R M L R D O T D V M N H I S T P S P J Q F U J U R G M I Q H K C L I S E E L N P U J P U P Q Q P L K \ U J Q O K I Q I L R M M R K O T > U O ] Y E R U M Y O T J S L W O O [ U T P I T R P N P O Q Q R N F O G G V L X Q L T K N R R M C P K K L T O N _ T M J K S W G N K R H Q R L N G Q K O O [ K R I I N Q I R S N O N J S K Q O O T H G L R X Q V U G L Q O O K I I W O H B L ] M C X D R P U R I Q L R [ R M O O L M T N S Q I T R S S H L N M Q E M S P J J O Q S U I T K N C T O M P F N O U R Q O R P J T O J I P Y T Q Y K O T O B R I J J J Z X S M K D P L V L R R H T M S M Q S P I S P J G N K T M R D O I L S I T Q N X U L P U N L W S J N S T G N N T P M N Q P P T N L L W J Z H M T N L R K K X O T P J C L P M U L N Q Q Q Z T P R F [ S T J O W C K S G N N U K O P W R P X P U L Q W L O F V S V Q L N P K M H O P P N K H H Q R I R O R J U Q W N K I L O R K S J R N T K L E ^ S O K U N P Q R M P I K P L N J I R C J Q M P R J N Q I H I L S V N K P H C N J M L T J I P R P L M K L J O F O E L O S V T T F O D L P S Q O U N M T U P S L M M N Y P Y E U R F P J I K S Q K P H M R O I J Q Y N P Q M T K Q R G L Q L L N L Q S P I R N Q Q L N M M O Q N J M K I L F L O S Q L S F O M R O L N K R O Q Z N R X U L E Y V I N J J N K J X R K N L P J N Q R J O O W P D G O Q G I L R M M W K H J L S X M N P T V F K P N P M Q F T P S O N L I O P H M N S R U H V I W Q U R R E V U L R W T K M X S L J F P P S M Q K K Q N P M O W J S O G N N D L L M L K W T R M T L L S N O I Q Q K O O M L K I X D S Q O N R N S Q Q L K T Q P G V X L G T L P L L J [ I P Y G N G F R O M F S N S L R R L T T I T S M T L N P Q T R S O M S M L H K L J M R R N M L G F T P O O W P N N U M R N M Q W M N N M P M C M N N N S ^ J V P L Q N U ? P W X M K T R L N P J P X K Z K H I K K I N H U X Q W O O V C N N L X M R S N N V P N H H O G R S J N H M I S N K T M G O L N M R U L N Q K K S S W L H O J \ M L N V P P T R K N P S U M N M O P L P N M P K W I O Q W S V T L N P E W O P H G H Q Q N B P W O H I P I J S R S M M S U I Y S M W O H S J O O L U P S N M N U G K R L U J J J H J Y O O P R W K M N O Q U Q O I M Q O R F H X T L R O K S V R J I J R Q P O K X P H N S Q M Q R X E V P O N M U L L S J Q S O M J M T T J P L H O O O S J M N K U Q G Z D O M Z U K M P M M X W L M M G N J L T P M U M H O Q G H O H F J L Q L O K M O R T P N W S M O O R U ] L X Q Q J Q M M K Q N M O W M K M O ] T R M G J Q M K Q N L L I S O M H L P H J K L G Q V J X X P K P Q N N N N I X M V U N V S S O E X M F R U Q K M T S L S M N M I K R O N I M L R [ L S G T M J S S R W U G R M F N Q O K Z L U O V Q O P R P U L Q U O O R J S T T N U R H O G K F R L J M P O L Q P E H F R O Q S Q S K V Q M M U N O Q L Q K K T J W P R Q K N S K H Q R T N J W O O H U H P M E V K J K U O J N H U Z N K H N R B Q U M M S I M Y T N O Y S L G S Y N M I Q R X I N P N S W C P Q K R O G K P R J R J Q L Q T P Q S Y O J O O X V Q S S S Y P O J U P G I T N C J H I Q V R W S S E I M P O R K M M L K V Q N Q T L L M Q L L O L L Q K V L N P S R L L Q X J M I O K O M L Q T O S U W P O W K W L H E G F O R P Z N W O S O Q Q P M L S V H K O W I V K I X K R P G N W L M O S O R K R I O Q O O Q I Q O E P O M U O X Q K R O N M S R J K Q W Q X Q O M V Y R K R M L P R O T S P R Q S P M H Q S U T L O R K Q O R O J R P K U K M M P J S T V G G V U Q X P S N S S H M N Q J P S L Q H P O R U H J I R Z K U N H K Q P M Q O N L U M N J K U X W N J R J G S U I Q R U P V R L N P T \ L L T W R T L J P H H P G J J R L J R M P Q T L D T P T R K N B P W S I L N L Z Q W M T P P T S R Q U P R Q R Q F L M L R M S L S R R K G M S Q L J U H O U U S Q N M [ P M V Q P N L P Q I I J Q R G M J Q M J P T T N Q G T Q P T G R C P L O W O T H L K P G Z N K S M O V U K J H I P U U R S T F D O V H S L O O Z O J J W Q N S F D M T K P O W U P N S Y M O T G T Q S V O N H S K O T L I I L C Q M T M L Q N J K N M E T Q R O L R L Q T P H S K N T M R I O P L M X U L M S F U W U H S P W T V T J X J I Q O L I F X L V U D L T P S I N R P Y O Q N V L P P F X K H J M K U J Q N Q J L [ F U V N O O R J J J L T X I G S K X N R K N H W W O J S M H R Q V U U Q R D X M I T M J N O N R Q Q G S I U J S Q L O N Q U J M I L N T P R R N U Z J T I V J S K Q Q R S J R U T K I H O R R H M M M P H N L J L K P