SIMPLE  =                    T                                                  BITPIX  =                   16                                                  NAXIS   =                    2                                                  NAXIS1  =                   96                                                  NAXIS2  =                   72                                                  EXPTIME =                   60                                                  DATE-OBS= '2027-01-06T21:02:10'                                                 END                                                                                                                                                                                                                                                                                                                                                                                                                                                                                                                                                                                                                                                                                                                                                                                                                                                                                                                                                                                                                                                                                                                                                                                                                                                                                                                                                                                                                                                                                                                                                                                                                                                                                                                                                                                                                                                                                                                                                                                                                                                                                                                                                                                                                                                                                                                                                                                                              N P W M F M X Q M O V Q N K L Q G Q J M N H P T Y U U R O R N O K L N M V R P N J R N V U G L R L G Q Q L P D I P J L R F J N Q I R U N U S W N R G I P R H N P Q T P G V N I S N G J S Q P M L S O P ? P Q W J P X P F O W K R I P P R T L D S M R F U J S N T I H I Q Q R J E L O Q U P V I R T O N K F I M L \ P S T Q N M G R W C R K P P M L I X R T C S F P M S L S H Z N K R Q K N O H L M M L S I X L L N X U T O T V T U O P D R M R M K M I F H L U P O N R J V N H K R V K K K S Q R M Q E O F J S N R I J M J Q O I G T N M J T N Q M R R G S Q K L K S K L N H O Q T J M P L Y Q O O Q I K K T Y I P P I N S Q R V T S Y S W Q S I N M K Q E Y H H K J N O R V Q Q W T O M I N U Q P C S P G N L X P N J S O M O B U Q G P L M Y T Q Q V Y S H K P M Q R N J H P T R M H T M S L Q S K L H U B F P Q P T L T K W R T P M L H Z X K R J T D R N P V M L R S Q W P I M H R M E O W P S N M V Q U Y S Q F R R Q Q L J V Q G P O O Q N R R P Q J O N P J U L [ O Q S L M R S I E T L L L K F P M M W Q O O [ L K O P C \ B P N P Q O J R N Q T N N O B Q G M J N P Q M N K Q U V M L Q O X V S O S E K J N L P M O O G L J I K R H U V Q L P K G W M F U O T O L R K Q V U U P P T Q F X Y H L M R L S S ] M R W I A J N P L T R O L O M Z L O Q P K H O Q N P G M T N O H D L N O X P P J N T N L Q R Q U O N S M O N T G L L U I P J \ J W S M M R I Q R M S P E S F R V S H S G P W Q X R O K O F M Q W N U T R M G G I U Q J T O T V U T P H N K O K O L G O I M Z M Q F L Q R Q E V P V L R F R O W T X N Q Q M Q Z P G N Q M O P Q R N H O M O Q S H O W P N M R T R N S Q S J S H P K J I V T G T K O K M I S K ] F O P O N M N G R O R L M U J N L Q S V M O O V N J L J S K E R H Q C D K L L P N Q T T U J M I E A T M L Q T J P Q L J F F S T K P U Q Q R Z L S J M K O O O E O T L U T [ U X Q M Q N M H L V P Q K M W Z G N W L Y F L G M R L K M N L Q I T L S N M M L Q M H R Z Y Q L R V V K X Q R L Q O R U J H Q I R U L Q D W H R L L G V J P W L T R O M L O K I P O I X D S R H N M Q L G B O V N J T N W R O H Q P T L D J G T S L N L R L T W O G U M V M O M P T W T I V O V K L F W S R F H M R O M F N V J P M H D T P U R N N K J F S V Z L T M R S J W K I Q P P L I J O M W L M T P P R N M S R N S K M W E P Y T N N O U X L Q \ M T H L U P F Q M M N S Y P O N T Q T L L N K O ] P M I N N W Y \ X L U L R H K P H L K D N Q V N K J P R L U L ? Q Q Q M W H S O O J K N R R J R W J F Y P Q M M L S L K R N P N U L J Q K J S N Z U O R G T Q O N W P M S O L P K Q N M Q O Q O J Y Q Y M \ Q S H P S S K I @ Q S N P Q V K M S N X R Q O M M \ V T R F M V Q R Q N L P L N P R K S H U R R N Q R I H N O M Z H T Q T Y R P V L F X G M M O Y V N K R Q M W K W O L O U N M J A N S O P N P I J R K V T N O P P L M Y J O Q J S W K Q K W L H G P S F I R N T W K M M P P D L U H H R V R Q D M W L M P S T J P J M N N T M S V H K U P P L N N Q R U M J S T N I J M H Q S = M M O L M S P U M C O Q H I K Q X R T U X Q X J T J W N P P G H U K H P M V S L P G Q O H P P U O U Q G X P R \ S N J P [ L S L I O R V L E T Q M N U H N S O V O N M J A U Q L S V K E I H L U Q P X K R K L N J L U O S L W L N W O T O Q G J M O J M M Y G L Y G N R W F R R G O L K H W N N M O N N Q J O T W I O P H Q U L M K K M K L N R H M Q V J P M W T X M J S U I J Y R S M R O O M \ N O R P N P O K S G Q H T M T M X O N V G R Y M U Q H [ Z F P I R J P J P K W H I I Q R Q X X S G O I N L Q T I U M [ R V N M E G J U N K W P G H K C N M I K M J Q N M R K M K P R M V P N P L T M X T S L U S O O E K P S H S P K L L N B J L Q I L L L R O O K O M V P O O L R N Q P H Q \ P L L R H J S O O U M N O K X O M O L Z O M _ J N E H L R J V I K R O N G M O M P S I X J I K K U L N O Z N L J V N L M Q Q S O S K I M N N X P T M T T M P M P S R N Q K F M X S I Q L T G S O R J S V H J J L U O I H L X K M M P O P K K I Q N X J V O V S Q L L N L M F U I T P [ O M E H X Q M N N J S V W R S T T O P H V Z O R E J N M E L I J Q [ Q R R S L T I H Q P D X J P Q K S M F Q P V M O R T Q Z W N M H S U H M I Q E G M T K L Q O Q K R P H P T P M M T T P G O E V O R O M J O = N S S P L I F P O S M N M R T O G R D K M L P K M Q J I J P P G Q L O K O O J M S J L U J I T P K K T W M V G M M P Q U P S F I Q V E V R R Y M M R X M M T H N U R S I Y P O H G J O S F V Q P F V M O N F U O U K P N T N I Q R P M O I P N T Q G Y R J P U U L N L U L S O P S F W M Q S O I S N R N Q Q O K R S N K J M I M P L N Y K T F K P X D P R J H Q J P H N M T O V U Q L K N G S W F M U H L V M Q M N R K P I P O K X V V K P R X E K D P S N F M Q Q S J P P T O F U H H P O I L L H N N S P L R Q T I K J Q M J Q V N S R N P K R H I ^ O I Q P P T \ K P W P K N O J Q N L K I T N K F N H Q P N I N K Q T R V Q O J J U P Z N K J T O Q L O > M V L I Y R F R D N W S P Q M J X Q V M V U M Q K K S M O S M M R S O S O I O O N P X U X N Q X I H L S O O J K P R R P F L N Q G R Q N O Q Q J J N H H I Q U S Q K Q M Y U P L Q O T J O Q V L U I P T N O S G M U M R W L U R T O R O U P T Y N S S O X W D U T K M J P U R R M G P U X J Q Q P S O K R B U Q L K P I N G Q Q U A N L T R Z M P U N R M P R S R H K N S H R T U W M L Q R L S J K L L P N P J [ [ T Q S R N P U J U I T L K X R P L M X W U X L P L Q M N K S L M O K O N Q M L P Q H N Q P U Q O O O I Q K K H J O J O P R U O N G K K F P J V T R M T O K P R Q S R W H I I P O Q N O P P J N M P K T P A I S N J O J M Q J M X R L P P J Q V K N E S S Y F R T H X T H P S P C H O T R M F C M Q G U L K R J L M R N K H K T J N B U P S Z T M W J Y P W [ K L R S R X N M O R Q V N O G K L L J Q O W T Q M W S P O R S M I N N V V T G U O T C D O T I R K T F J L Q L M Q T N S Q L L N U N L S S Q J M J N F L P G N K T K I S T M M G P T L Q L O I O E Q W X M I [ K L Q N U N L R R U R H O K O K N J J N H R O Q T O H F L I N M L J N N Q R P R W K N Q L O P L P T L N M L S O H M U L M M Q N Z L I N U P T N J O P M W T O J Q I H O W S Q Q Q I J V O M H R O P W M V F K J G P O O L H P G V C J Q G L L M Q V L L U Q P G P U P [ T U R L T N L Q I J R Q X O B P J M O L R R T T U L T O R T V N T [ K M R L K H T Y Q ` E W J L L Q T P M R M R N N Q K P Y M U L W R W B R R J N N K N P M O Q K M P I Z R P M T O O M N A P Q P J O J R O P U N I K P O R O H Q T H N M N O F M J L M O Q R R N N G Y T P J D H T Q O Y P R G O N F T J R O H N R J V M I K H P P P R U T P J T N N L R O L R I G U V K Q Q O K J R K T M O R I H H N O T P K P N P N F Z M R T R D Q S G R H J M R N U Q H K U L L O L T V T W M T G Q S L L B Q M V N P R H M T L P N S Q H V X M Q T R L N S S e Q N N L V M Q J U P Q Q S M P T P T M P F M L B Q M L O R Q P U K S H P U R N H U G S V K O R M H L X J J M L P I V T S O I V I Q O M S N P W V V M T S M J P M Q Q G O N K U O E J I X R V M T P V S Q R V E P J P S V P O L J L S @ X X M L T Q P V M M I L H L H N X T N M G J X O M L L N J M V K S O J Q U W Q M R K S P P S R O V ^ M K M N G N M X H G T M I O S R M Q G Q R G Q E V I J A Y J O Q S W N N J K S M U Q R R G M Q K S I V X T N S R N C Q W P _ M T R Q F S L K W L O K H O N P U F T S P I D M V M I Q T K H R M P K J K U O O W T G T V I K R I O I X R V T O O P Q N U P H J O S I O J Q T V S T N M R I W Q L J O S I Z L E P M U J T c U L M L U F M O Q N J U U Q P R K N O S K M F M Q U M O Q K E N P V H Q K S F O S Q Q F M G Y R S N K G L T K V H S O P R H W O W P S I M J K Y G R T K P U N U M R I G I Q R G M P J L Q N Q N G I O L J G K I D O S K S O T O O K W P F M J J N O M J W Y O N S L U L R H V E T G S T T K P O S L U V J Q R M O M N K L E K R H X K M O M M Q L M O S S R G Q E Q P I J Q F P L N U Q T O C M L S O X S U N P S L Z R V P J I H F H L A Q H Y Q Z Q J P P Q I U M O M L O T M L H M M X K P G O U T K P R M O O K J K P O Q U G Q S R M O L G L S G Q R R N V P R K R K J N M U P L N ^ N Y S V T L S O R O K U Q M Q S R G R U J N V Q Q P E J P N U U N L Q P M N P L O N N Q O M K Q F N T R S R M M R G Q Z Q V Z E W H N Q K Z F K T K R J K Z K P K L S S D G H J P N P D G P V J N U R S V Q H P V M W I V M S F W P Q S H R N F R O K M N J L P K \ X I K S H S S U R K M G U O X K J Q I R N M P Z M Q Q K I N K V I P K Z P M O T H J V U P J I S P M X T L K O M P S Q S S J S T V Q U P S O Q K W N S N S K U Q J R R M R W H W Q W U L Q U L T M R Q K P Q N E K P N ? P ? O L T S V P M Q T M P J N Q I K N P T D S P J U R O C K Q X W P Q O R H S H J O O L L O V Y S M Q \ S H M Q O Q U U R L K P G K Y N B H N Q N U U M M M N V O N J L N V P X O M S T U M Q P K F U M I R P V M N R H P I J O I I L K M P T W J M O M C L P T L I S P P N G L L Q S Q L T O H P ^ T S L N R N O L L S M S U _ K O K N O S R O P V N O I Q N X F Q M Q P K Q P K I V T V R U T Q J P X T P F Q T J R T P W T Q L W P U I N N N I G R T L L P O H K W P F N D P J N F K J J O L Q S O O R R K O H T I I J O U T O R P M K N M L H V O H H N ] S Q H O L Q P P U O Q P V X Q M J O Y S T U N O O D P K N M I P M L O V P W U P H O J T O S T R W O U ^ T Q K T Q T P S T S K R P M K Y N L S S W V Q V N S U Q S P P S L T K L O G F S R U O N G M O O L F O R N K M Q P N N C V M O J K Q N W L S M R N E L L P O K M C L X T G U L K Y N S W O R J M I N I G K U = P K K M V Q S L L U H P V P R T T @ R N O P R N E K Q N P K G O O O R O I R O F J V K N O W Q G P G M N J N G E Q L N K P K U L R J Q A H O V M Y M Q M F O Q P K S U P V U J M P N N N P Q R Q P S L N T N N Q U J R L \ T O J X U M M P T M I O P K M S W P O L R O R Q L S S S O T N Q T Q M J J P H S M U T M N Q U G N N O T G Q O G Q J Q M L K O P Q M L Q H R R M T L M L L O K K E Q Q W W Q V R N P T V M M T I X R O O I M S V P C O S O I V S U K J L J P N W L K [ W N W N J I T M W M R G F N Q Q P O R L P K T O L M G U E G J U Q Q Q M I P S P L X R N V R O L O M P K N S N O J M T H R R H R P R G X U S G ^ O K V K C P R P M I P Q M O Q M Q S M R F P K I Q R R S R E G S N L R K U Q L G U P G I L L K P K B I Q P J J Q P S T H P V I L W L T O R H R G K O E Q K N P Q R K R M X E J Q J P R Q K Y N O R H J M S V S V P J J K J M S H L P J M H O V S G J X Q I V L O I V H J I P M O P P K K S H J M I G K M W U N T M I N L V R J J U P M N R S N M N P P D T Q T W K O T J J J M P K Q I Q U P M T P P S N X T J R N K O M Q Q Q R R X N M K P O Q U O M E W Q S W T I Q L P O R H G K I K R P Q U H N T L K Y R R N M T S S P U N I M K N W D N Q K R N K N M M [ N R X I N N O O P M R I V N U G D P O Q S R J O M E Q L R Z M Q P N K ] O F R G E J K J M M T H H U I L N H F R U K O Z Y U R R S O P M R P G V P U T O K P L T H K P M M M R L P L W E N N X S S N V N R X Q P N M L V J Q O S H N Y Q H N V T T O S N P J U N R R L S J P V Q I S D Q H T H T U E K V S R M B O M N S M F O L I N U M U K G P N L J N L J P O T J W S U O H J J M O S M K J M T I N W Q F S Q O H L D P L R P G Q Q Q S G K K J H K W L P H O P W Q I I N J Y R J R P N V O H R P K S T M L P O N ] R O G M X W K N R Q _ P P F S N K K I N S H E K X P P Z L Q T S L L F L S [ S O M N O X T R S L Q Q S O N Q L L U O T B U M K H M J J U M Q L U P ] S V R S N Z L R Q I J S S M L Q J N G U N H L J H I N P I M K L S W N L O N L R S I O S N P Q O M Q S K K I S J J M N E M Q I V R U M O L P J U I M T H O K Q J C L L P H I H N G R P D I L W W Q S Q M L X L K R Q P W J R H S G S U O T Q T K J N R J Q Q Y I L W P O R M M L F F Q M N Q N N I U K M P O P V N Q L P T Q M R N P K P M T ? Q N L M R S M Q I P P M M O M O H P P N R J P J V H K [ M P P J M K N P N M W S L Q S J U S Q I M Q X V O N R C P P P G R J O T M Q U N K L V J V N H R N J O U L H Q W R T X J L L I P X Q G M O \ W P P M H G C Q N G M P Q U T L K V T J M N O N X N P J O E Q S J L [ L P O N R T R L L J T B N M J L \ O M W Q P N T N I G T N O J T V O L O M P O L S S G P K P N I R S T T N U C O Q R G O Q S K J M T J M L J I N C O O N P K O W L J M E H N L X Q H G O U T O P O X W R M M S T R Q O U T L K S P L R H P L N V N V K P Q T E N P E T Q Q T P S R O W U O R T E X T N S G P J W J V V L F H P S T H K Q U M R R M R O K J P F L P M H T I G P K L U V O K V O L F T G M M Q I L J N V M O T L N L J E I O R Y L N O N M N N K F I V S R O S H F R X K N W Q Y O M Q J R \ K O O S P S G Y V K M K V R P P L L I P N K D N W P V N L R P Q Q M N R O D Z O M Q O V O V P T M Q M P L K I J G I P S K O P L F V L J N Q R D A S W P Q I P O Q Q W C D H Q V M P L Q Z P N S P T P S U K J J Q P G Q Z O M W K R R M N L L Q M O O P T K M I V B T S P Q E N S Y W N G M T S Q H Q W S R L N M U S Q P W R K G B R O S M T N O T M I Q Q Q R P P I M M J M L M H G J Q T J O G Q M A P P U U O S N N R S I N K U E T G T W T M L N I T Q Q N J L R Q V N K R C I H N G O P I P V L S L G T W T C R O X J V S J N A R L I F Q O L S M O I Q S H O P J K N O J O K H T Q O Q K U Q J U J V P D L H O O O L Q J P W N Z S S O Q X N H Q U L K I M T N H W E O Q J J S N X F H Q T O M M F H R S O X S L P M M T ? H W M T L Z I K L C R Q S N O Q N N L N R L P P P V O I T R Q O F U K W X N E T J R I Q T O S H K P O K R M \ Y K R H N R M N O Q P N V S S N L T K P R P H H W S M T I O O Q M N U N I H U M N L K D K N S V R M L P S P Q L L O Q G P O I L P N O S F Z P N R R K P O K G S I O J G M R E M P W I P S K W H U R V N J U C K Q F I I K T N C O M W Q I W M U P K P L U K Q J J J O Q T T T I V R M F U Y O O O K T P K K K K Q Z T K N N H M U M R F O N O T D T P K V K K Q U O N S B H P M K K K S T Q U T M L P V T V L S O M S P T Q J V P L U T J N L N N L U H L M T O P K J I I P U M R M Q L M T W U R O S Q J H Q Q H J O S V N H T M P F S R K L V I P M V P Q X S J N O L N H N M U S O Q G U Z O P J U N U S J T M R S T J O M P P E T Q P N J R O M S P R R K O M V P L R K F R O H V I Q V D V K W K N V H R O R E M X O P K Q Q M P U L N O O V O K R Z O L L K M S K T Q O K J P N Q Q T R H R S G O N O R W M L M J P S N P V I L L L T P X M M N I H G J R U F S Q J [ S S O V I N O I J O R P L P R L U Q R S Q V U M S P F J N ^ Q F Q S O Q V Q O P N N H O Q N L M ^ R I O Q M Y P X T P Q O D N O N J S M Z R O N [ R O Q X Q S R N O V J Q K M R T E U S O S O O J M N K S T N M M Y T G L M K M P L D U U H Q Q N P N O N S O S R L L V Q Q W U Q O T T O K I Q H P U U N R N M M Q S U T J S N M P N L K W Q ^ O R H I J M K W V L K Q N P P U T