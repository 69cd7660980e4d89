SIMPLE  =                    T                                                  BITPIX  =                   16                                                  NAXIS   =                    2                                                  NAXIS1  =                  100                                                  NAXIS2  =                   80                                                  EXPTIME =                   60                                                  DATE-OBS= '2027-01-06T21:05:15'                                                 END                                                                                                                                                                                                                                                                                                                                                                                                                                                                                                                                                                                                                                                                                                                                                                                                                                                                                                                                                                                                                                                                                                                                                                                                                                                                                                                                                                                                                                                                                                                                                                                                                                                                                                                                                                                                                                                                                                                                                                                                                                                                                                                                                                                                                                                                                                                                                                                                              N U G E R H Q M J H X H Q P O L O S S T V J L X K N S U J T E N L I Z P M G T O M V L O G R K W L P V L P J W T Q L N J Y O M H Q Y S W Q K O T M I H Q V N P R L Q E P J W O O O T Y R P S J R X N E I J W O J V R P Q H O M V H T I U N H O S M M L K T Q G I X O R T Y O Q O S O O O N M K E M T H M W L U K O G L N O N M P Q Q I K L P Q L P K M M I V O O N O T N O R J Q S H Q U T N S S F S O H L X Q X M H J U L Q O S J O I J Q T J X M J M P L P P O M O Q P R Q J O W K G J Z I N Z L T J K X L M Q H K M E E L S S M Q O E O E W L I L ^ Q T V V S O O V F P M W L O M M P I N K Q O T K Q N P P R P R T P Q G I P U O F A D Q K L N J L E [ S P @ P L Z O U O R F P R J M S V N S N P O R M P S V X S P V O P R F H R O R I M K O K O L L R U V M Q H S S F C N J N H R R M P L U ] M N Q Q U O R Q R L V S P O T X L J V I T U S P S V L P R O T Q ] Q F R N O M T L N T L Q O P M O R N N R K S Q P S Q M I N N S b X H K K J O L P O Q Z I O I M J M Q S K K L W K U O R P T S R U S Y M Q S L K J P L Q T S K M G W R ? Q O O F O O N J M E O R J T M V S S M N G Q M R T Q N U N K K K S P P Q J L J S N L W N J K N N P S N N H Q P O V U I K R U M N Q K Q V L Q H K S N Q Q N J M V R D P I W M S Q O R P U U U Q N K K M O L P Q M R I J V S U S L R L T F H S L J L S J N Y I S T M N Q U M Q W P F Y R G M R N V R O H L W W N Q H R L H J J Q O M R K U R M U T K K M T Y S K L S H R M L [ T O M O M P H Y Y O J T G L N P W [ V O L S L R I Q K H I E K S T R T O U M K R T O N J M R V T O K @ I I K \ V O M K O N R O O X M N G S R P H L R O S N C Z L M P W N N P N W L E U V G O N P N T J R U L R N L T K K K N C S H K T U O I H X M H I K I N L P K O S S O ] N N M N E T Y B I H M U I V [ O P L F L T Q P R M I E Q E M Q N R S W P R O V P I J L P L L U Q K R I O Q N L N R R O O M T Q R Q P R R R O X Q S Q O S R O N N O K K J N P V O M I O T O P V S L N T T W U I M Q L N U U O K S O N Q J M Q N P K R Q I I N K D N P G G K K V T S U U L P N E T T R N O X I P H L P X N M M K T T R S Q S U O S L L D R H H M G K U G J N I O N U R O F U T C W R S J W R M L L W I K R M J R M J L H R R N R R U N U \ V M N V O P J R N Q V M O F F J F R P K I Q R I K K N R R L Q J P G L T R P K R W P U S S R O ] Q Q Q P M W D M V Q S Y N H I L R P T O N Y I P H K Q M D G L I M S K S S K U N I N T P L W L V K K Q U E O G B T G O U M L N R O U P J I J O I [ S L I I R O K M O P P Q N T Z T J N L M E F L S H O U K O P Y L K O U T P K U L I B U M K T R O O K J R H S Z G O L M N N I H R O W Y L Q O Q L R L M Q P S N K S M X M N K N M S L M T R O H H I S N O R I J P M J S L S G W T U H Q I K L O U R N F N I N K K T L R P R O P W X J G R R S Q N I P L W K M Q Q N M G Q H K K Q L Q T M J R Q N T M D P N T Q P L R V S K S N G J P L S X Q L O U N I O P H F L M R P X M K M I V Q R R T J S J T L T P X K I H J Y L Q V M D G W P T N K I E I I M L W Q G J M N P P M M L Q P U Q U N R N T W N F J R M Q K K O U P R S K P P N T U A K N S G L I ^ L V P O H O R M J L Q P F O N I \ S J J T N U P K V U J G T S S M J M P M T M K R F S H T S U J T N P K R G J L V U S V O P G H K M O J J S G O J T X H U U V L U [ H X X T N X O Q R I F U P Y G R S I L I R R N U M R F P N O U R J R O R E F R U M G Z N T P Q G G Q V Q K M M V Q K K O K H Q O B Q O S R M S N H R K W Y R N N E O J N N K G N Q Z S R M G N S Q N S K C Q S I U N V T K X N M P S R P P L L S T Q K K U O V H S N P K K M N Q R > E U O V U Q T L Q O T M R W J M R N R K S I M G N Q Q J H G N N G M K O L U E Q R I N G J H I R N H S Z R E P X Q K J K I U L O G K R M O P N N N F Q N M Q R R U P P N O N P T L O P L P Q H Q S O U J Q M V L O V T \ N J F Y R W M K L Z H S P S O V H T M O W N G Z G O P J I K L O T P [ Q X Q O M N S M N W C M Y R L R R J P K P O C Q U J M P S S M M P N Q S U R K J O O Q P Q U P I J G \ L J V K S F S V U M I I K N V K N H T N N P T Q T P P F V P G Z X Z T K M F I R U J Q N J R Q V K W F S S X O U I O O L P I O P Q S D P Y M F Q N L M W V P L R X M S K P O U M I Y S P L S M K L U J T Q K L K R P H K M M H U O I R L X M K P T H L S V T S O K S R S P O N M M P O R T V O L U P M T K O C S P Q P O C H L M J M J K Y M I M V P L W U M H R I J K H K P O N ] K O P N G M T P L N V L P P N H Q U N O S Q M R T R F P Q F M S O I P W L W S N S J R L M Q O W U C N L N O \ Q O L M R K Y P B O O X U U G M W M S T J Q Q O W L T M M O M N J Y S N T P N M N U S M X L M R O J J O M S S M R T Q O U Q J N X L Q K S M K O O Q S H R O H P P T M S R O M W R O H Q P P T L N N P W S O L N R P T L R P N R T I K O J M N K L K M Q T O O U J V J D C Q G O O M U G O G L N P Q M R O J O K P J R W J F R R N Q J S M S L K X N U S R P Q A M G J V N M P O F X Y Q D Q P O M N R I U M S F N T B Z U X O O V S M E S K I V M I S T R M W O S O N N K Q K H N L N S F I R S G S O Q K P P W V Y R G I U S J I J P M Q S P I R P O N \ S Q S U K O S U N K J O N S Q Q S D K V T M L P K O P J F O X S J I R Q O W G T O M R L L I M L V U F L L Q I N T N S Q N O R N P I R E N M I M N M M O Q L V P J Q W L Y T K L T U N Q P R W N W N Z X I X Q K [ O N S L J J O R N W S M O J M I N R L S K L O N V S L G R R G V P X S M R R P R L N N F P T O O T R L V M Q I U Q L V O N O D N J Q J L Q L N O R S S R M P K O L U K L L Q E O O J X J O V V K I Y O L J M M N T Q U E Q R J S T R P P P I S R Q Q J O V O P W P K Q H T P K R P P S M N R K H T Q R L O K H O @ R N P S P L T U R Q H P H J M L Q N S M O W K E L S K O T P S J X P G H P U N I T N G Q G P V I I Q M Q J S P N L Q Q H L N Q V O E F F L M Y L V W I M R C Q F N O G F Y H Y G L S P W F O M P N H L R O T U N Q N Y L S L M U H K S U P Q M U U U P V V S Q H G J M N H R H H J @ U K I Q L N V P T U L F M P J I L K X U F Q J W T Q M M W N J J S U O O M H L R R I M L H T O M O I ? J P P S P O D M P U I H V R H K T T L T P \ K M J R T G S T Z S O Q N M L G I W N N K J G R R M E O F Y I U N X D T T N I J C T I S N T R F R U N H Q G V N Q O M I O G V K I S C W K O R L S M J H Q W P L R W M Q I K R R U U P L P Q O N A V Q L T O V N O V I M P J K M N J G T R M Q U T J Y G S M K L P U Q T I P L M T J J R T Q R M O X H J I O Q \ T M V R O L M Q R V N E W N R J P O R J N V T O L J P P T H O N T W N U S W I Q I L B M K I L J K P N N K U U S T E O N S O S L X R P J E R R O P Q N Z S I [ I O N S J L F T Q O K G H N S O O T I L P M P I M P O I M O S P M M J L O P V V M L = P V P L Q R J L S K I L J M Q M L P L T R M S H K B P S M P N E Q Q S M Q I Z P Q T P F V V J L J U R K J Q M N J R I R O I N V O M K H E H P R M H Q O U N I Q P F E M L L K Q K S P U L R M U M O U R S J K P S I S G G H L V I U H W O H O M P T Q L M V R K L C N N Q Q P P P Q G H E K N B P K P G Q L M J U H D V R Y N L G Q M S H N T M H N O Q Q V G J J V Q H M R G D T J O X L U K H M N J G X K T J T R Q G K S M M N K K O G M K O K R J Q U Y [ J R F M P U J V W M O S S H U P Q O L Q V R N K M N S K I Z P O Q N M P J P T N Q O K O L R O K I L P K T G M P E W N U I O Q V K J X O O P P H V K O X P Q K R M N J W K Q H I N V L S U V O J Q L F K V T P N N X O G T N O Q M L N R M O K N N V K W P O E T I O V X G V P S M N M M O S T S N V S L O P P T V S O G J T V W F R O M I O P H K N P Q O Y P Q N P M G I W F Q S R J Q N N N E R N N K J R A V I K P Q O O L T H O V M T U P R V Q K T K P S T P N L R H T J Q S O X Z J M H N R S J N U S K J M L Q S W I R J Q U U Q L U M M N L R J T X S M R G Q V U L T K W R T T R O P D K ^ L S S T U J V M T P M N H V M L V O T M Q J V [ O L ] O M R Q P O F O M L O J R S T Q U M H N N M N T T L E K N N F P L I C D H O N M K R H P M V L M O V Z G Q K I Q N N O J N V K N I T M P T K J M S R O O P R M R M R J M G M N E M T Q J J S N T L L K M O K T O M L Q Q T G W T V P R P O S S M V U U N T S O L S S T Q R N L P F Q O P M W S H G O I N G L K N J S U M P T I X O I G N C O F N N N G X M N T \ P N Q O L G L L U P O T Q M P R L S D G T T Q G F U N N W N K P D V L K R S P U U U I G P L N H [ H H S N F O L C Q K M V S O L R K K V S < L O G N J N N O P M N Y S U H O O L Q D T M I S M O I S S P K O K N L M N J M Y T O Q H V M Q N Q I T P N V O H O O T [ O S Q O N P Q T K E M Q T L P Q S I R E U O M S I K O I H D T S N M K Q N M Y H G A N S M L S R O M W K L V T I N T P P U W Q S Q S M O T W I T Q N M S U S K I T P H U Q U J M R U H X M S Q T S H E R T S M J M N K P Y L L R L M O X M J X P J L L S O S E X M T R T I M C L K J K O R T N P S U N U U O L M J L K L U > P T W R T M \ P V U Q T O P W G P Q Q T K V K I S R Q N Q V O S O O \ Y L H G N P T Q X Z O H J X R U U L H L R Q Q Q M S V U M U O P L R J L P T M T C V [ P J K M S H U D R K P H O P N L R K N S T S P O Q I P O Y O \ Q K R Q N R P T M T O Q M K H R O V O L Q J S G J M I H N N O J V Q J M [ P Q U S G Q S X M I V R R K Q R R R R J L Q L O P P S M P S R O N I N U R N Q S L N D U R H Q O K I J M F R A V U R N P I H O L V P L L J P V S H T P I Q K J O N Q X S L P N G L W P L K Z V R B M N N K S K W J M R N T X R \ J S K P L O L S S T V U O L U T R L G P S P J Q [ G J L T O O W N R T Q S W X Q N L J M Q P I R W J P I G K U K P H S M Q U > I P K Q V R G Z Q V O W P K J Q P R W G N S I P N J O O J Q M R U O R S D H U R G M L R U V S K K V L O I O J M S W L R W V V T T M I G L I Y N N L J L M U H P A R Q Q T P Q O S D F L P M N O T X I Y N K N L Q L Q R M R U M M S H N W T L J S P Q L N N R L N Q H Q O M N S R S M G N L J L L S U U Q O Q U O M Q I O C G T M K N V H J R H S H R Q Y L \ U T R O M L K J Q N S M F P G I P C K I R U K O U I J J P U N R K N O O I I X N V S L P N K V N W I N Q L K O M O L D T M N M O T J N F T U S K N K P N D J N M E Q N Z V Y T Q Q G T G P Q M P O [ J L O J N W U T P S Q R T S I R [ O R X P S Z N U J R Q P V D M P M D U F H K T I Q P Q T X O L F M I E O N R Q O L S O D C Q T I I L E M N U X P X T L V B M M V H L Q O M K Q R V U O Y S O I P U J T R K H Q D P O I K G R T Y K Q M R V H N V J W L R R K G I S R O M V O V W G L I P N P K N Y N R Q Q P M P L K U M T X W H U I R N O K J R T Q N T Q M L P X T I G L S G Q H R U F P R T E H J P S O N M V Q R K N M N V Q W N Q Q C L M P R S T Q Y Q Q T P I O R R X W M I J R I O S P R T H S L Q K Q R M P P L K S L K G P G S I R E P N N ] J I S V O Q J H P P G S K F T R K K H T I M O R T U R O U N Q S N L B Q H P J O P R M U P I M X [ I J K R P J U K J Q P K L L T J P H Y G I L S M V L I M O N F N V I T L R V I T M J T R Q N Q Q I H N M M V Y X S T L L L M F F V W N S J R P Q K J M J O G M O O I T I U J Q O M P M U N J R J Z I J S R H R O M T S N O J P O Q J P M K P ^ H G J S U U R M M P L L [ O M P T J J [ O N K Q M T N J O U P K S W U O M N N M K K P N S P K M M V P S K P Z N M J R D L Q K O Q J U N V L H R P S G L Z O M N I K I P U P P H R Q K T P T V L W R I a S R G M Q J X V [ R O M L C R S E L M G H Q T K M P N R P O L Q L U K S M \ L N P P O R P K R K J G M M U H L U O P P P Q N V L Q P Q F T T J T O O L I X N R L K Q L Q R R U P Q Q R I O H Q O F F D S N M M P R H a H H O O N P S M P M [ P N Q Q L L R B P G K L U Y T O Q M S O L I K N M I K P N O X M L \ O U K R I G P X M R S R N T R L N R S J H T R O K O H G Q W R Q U T N N Q L R P I N O V _ J T W Q H S I S J E M K Z J R T L L W O P L O U @ U E D S K O P M V N T V L P V P T P S L Q R J K L P K D R R V K ? T Q N W R R Q S K W N P Q P N Q R E Z P O P N N J O L K U O K Q U S ] Q V M P I T G N C S R R P Q E Q O T H R N L L H X J K M H R M P M R N T Y J L V V Q @ S I K F O O J L Q V P C E I T N P N E M W L O Y O O H O P J U M O S H J L U K O O J P J L R \ O N I P N P M U E N I M W I O T R L G M J L G O M Y L Q I O P S R L S H I R K P V N P K N R K P W X Q S J S R L R L S L R Q H O P R Q O P O I K L O N M I N L O M P M W L O L J N T V E T ? K M O H X C H L O L I N O X K Y R S H O Q S G I X O O R R I N Q F V S O J P \ U N L O F S O R K L L Q Y V P F S W I L J L P Q V O I M I C R O J M S L N T I N U P M Q I L O Q T S S N I H P J M Q N K U Q N L O V O L O T M M M Q T Q I K L S R K O Q K Y O U O S L P S Y J N Q B O W L O J P L J H M R Q \ W G M P O M O N H P I U O M F W P X Y O K O G G R K V N K N F O P L M K K T Q W S L P I S M N R Z O O I R R O R O P S H O N J E R L C Q M L N U M J G J X L V O O T R S Q P M Q M L Q O X N K N O L T O V J K S O K O N N Q S Q P I K K N Q N S V U W G G R U I J P V R [ K M S L L K J N S M J S N N L M N P U Q P L O C L S T L N M I S I G P P E R N R L K K L K Q K O P R T L F P S S D U G O N O D T O T T J U O I I P L P K I R B H P S B G L K I P B A P N Q K S Q L N M M O L S J W R N J W [ P M Z S O K L W V P N N O [ R I J O U D N Y S O M O M P K Q O H R T O N N I W M P N K O U I I O N W T N K T P N R R K P V T P W Q Y K T S Q P M H L O L N H P S U M O G S Q S I N I Q O I I O W Q U O C C M S L M N V G L K T ^ I H P S S P L S P Q P M O P E M R G L R P P O S N J O U T O M S W L P U J V O N P O J C N O P V S K R P M P C M ] O U Q Q L R N M N O W T N X F T T Q P W T Y R S F I N K D P I K K M P K R H P J [ P Y T L Q R J K X U Y N P L S R J J P T L D M P L G O P R P O V X H M L Q F K J R M Q I N M F S P J P P P P O O Q K Y H H M V B M L H Q P Q I U \ H O O P D J L P R M O U S U R U K L E S I N Q O M S G N R M [ R Q L O P Q M R I K L G O W W R K O U J G N K M Q W I J S H R M K P T E P Q T U P O W I S S Q Q P M I Q M [ K M N P C I O O N J R Q N K P R P L U O U T Q P Q R M P N Q J R [ O ] R L Q I W X Y O K S H J \ P L I R Q P P N K _ J O T O O J J S J N P Q P M N M I R V J S V K L M M M E F S O E P F W Q G O G I N P T J H T K L K N Q K J E G O M Q M J K K G H F F V R I Q Q U B ] M O V N S T O U K R H K W Q Z I I K O K P T R F S Y K D X Q J V Q R R L J U R V P S S U X G T R U O Q O Q Q P T O L O K X G M K E P V A Q M T O T T W K R S I T O L M \ M D K I S L N T G P L O M D N N X K H Y Y R R G D V J H U T I P O N U T K N N R T W Q O P M N O F P S P W T T N G L O J V N M M O T N Q O K P N N T P T L T J J N J T J Q V X F P S Q R M Q J Q L S W W F R F N R R Q N V I W U F P P J P J X [ \ Q L J S W H M N R L K Q Q L I Q P Y Y N N R I N Q T J O O T U I J Q H S W H Y V N J S K N L H U I O L F N D Q N T E J K P O G O W [ Q L N M P J S K N L P N Y @ H P T X M G L J Q J J T N K N O M I F I P J J K P J H R N N I P R O N U G M J G H T X Y P H V J G T J R S L S K J Q I U J K N K Y K A L T K M V J M T V T J W S K Y H N P J P P N O < S R Q K N K K L J P J Y I S V O Q J S O O I R W L Q I L O T J K M L Q N L S N H M P J K L S L R I M T D O V L S S K L K I M T O P M W L K L K W I X V V J X L G P T J H K K K O V I N M W T U Y J O N P S L Q N K V J K O W P O R Q F J N H E K V X O R N W L T Q P I S S K T R U S T R U K G Y N L E N T L H S N O E U S H K V P L K S Q N J L R J P L P G G A H T F Y K R S J D T R R Q K P P S H L H L V J J P Q V W V F H}~}~}~}~}~}~}~}~}~}~}~}~}~}~}~}~}~}~}~}~}~}~}~}~}~}~}~}~}~}~}~}~}~}~}~}~}~}~}~}~}~}~}~}~}~}~}~}~}~}~}~}~}~}~}~}~}~}~}~}~}~}~}~}~}~}~}~}~}~}~}~}~}~}~}~}~}~}~}~}~}~}~}~}~}~}~}~}~}~}~}~}~}~}~}~}~}~}~}~}~}~}~}~}~}~}~}~}~}~}~}~}~}~}~}~}~}~}~}~}~}~}~}~}~}~}~}~}~}~}~}~}~}~}~}~}~}~}~}~}~}~}~}~}~}~}~}~}~}~}~}~}~}~}~}~}~}~}~}~}~}~}~}~}~}~}~}~}~}~}~}~}~}~}~}~}~}~}~}~}~}~}~}~}~}~}~}~}~}~}~}~}~}~}~}~}~}~}~}~}~}~}~}~}~}~}~}~}~}~}~}~}~}~}~}~}~}~}~}~}~}~}~}~}~}~}~}~}~}~}~}~}~}~}~}~}~}~}~}~}~}~}~}~}~}~}~}~}~}~}~}~}~}~}~}~}~}~}~}~}~}~}~}~}~}~}~}~}~}~}~}~}~}~}~}~}~}~}~}~}~}~}~}~}~}~}~}~}~}~}~}~}~}~}~}~}~}~}~}~}~}~}~}~}~}~}~}~}~}~}~}~}~}~}~}~}~}~}~}~}~}~}~}~}~}~}~}~}~}~}~}~}~}~}~}~}~}~}~}~}~}~}~}~}~}~}~}~}~}~}~}~}~}~}~}~}~}~}~}~}~}~}~}~}~}~}~}~}~}~}~}~}~}~}~}~}~}~}~}~}~}~}~}~}~}~}~}~}~}~}~}~}~}~}~}~}~}~}~}~}~}~}~}~}~}~}~}~}~}~}~}~}~}~}~}~}~}~}~}~}~}~}~}~}~}~}~}~}~}~}~}~}~}~}~}~}~}~}~}~}~}~}~}~}~}~}~}~}~}~}~}~}~}~}~}~}~}~}~}~}~}~}~}~}~}~}~}~}~}~}~}~}~}~}~}~}~}~}~}~}~}~}~}~}~}~}~}~}~}~}~}~}~}~}~}~}~}~}~}~}~}~}~}~}~}~}~}~}~}~}~}~}~}~}~}~}~}~}~}~}~}~}~}~}~}~}~}~}~}~}~}~}~}~}~}~}~}~}~}~}~}~}~}~}~}~}~}~}~}~}~}~}~}~}~}~}~}~}~}~}~}~}~}~}~}~}~}~}~}~}~}~}~}~}~}~}~}~}~}~}~}~}~}~}~}~}~}~}~}~}~}~}~}~}~}~}~}~}~}~}~}~}~}~}~}~}~}~}~}~}~}~}~}~}~}~}~}~}~}~}~}~}~}~}~}~}~}~}~}~}~}~}~}~}~}~}~}~}~}~}~}~}~}~}~}~}~}~}~}~}~}~}~}~}~}~}~}~}~}~}~}~}~}~}~}~}~}~}~}~}~}~}~}~}~}~}~}~}~}~}~}~}~}~}~}~}~}~}~}~}~}~}~}~}~}~}~}~}~}~}~}~}~}~}~}~}~}~}~}~}~}~}~}~}~}~}~}~}~}~}~}~}~}~}~}~}~}~}~}~}~}~}~}~}~}~}~}~}~}~}~}~}~}~}~}~}~}~}~}~}~}~}~}~}~}~}~}~}~}~}~}~}~}~}~}~}~}~}~}~}~}~}~}~}~}~}~}~}~}~}~}~}~}~}~}~}~}~}~}~}~}~}~}~}~}~}~}~}~}~}~}~