SIMPLE  =                    T                                                  BITPIX  =                   16                                                  NAXIS   =                    2                                                  NAXIS1  =                  192                                                  NAXIS2  =                  160                                                  EXPTIME =                   60                                                  DATE-OBS= '2027-01-06T21:01:05'                                                 END                                                                                                                                                                                                                                                                                                                                                                                                                                                                                                                                                                                                                                                                                                                                                                                                                                                                                                                                                                                                                                                                                                                                                                                                                                                                                                                                                                                                                                                                                                                                                                                                                                                                                                                                                                                                                                                                                                                                                                                                                                                                                                                                                                                                                                                                                                                                                                                                              J S"( L K Y O K M I M R U I P X Q P Q Q N M P S Q I Z J G P P P M ] N M M(~ T I N M S R P M K R Q"  R L M L V R T X F J W M P K I P Q O S O K G W Y R Q U,~ M P V G L I Q P N Q W K T I L P J G M M T U K N O T O L Q Q Y M J,! S N F F H U G K U L P L D I W J N O M X S H P M E O Q G Q Q P Y H Q ] M R M K Q I U N Y O G J X K R O P H L E Y L N S O G O G S R K O Q Q Q Q R Y R P M L R H F I R P L O F P G P Q L W R V O Q P P O O M Q H T M U N O O I I J U W M L K K R S P I L X J J L G L U I N N K H S G K M O R U N M O,D M K R M R O Q P K J M L S Q M O H Q Q K L Q J Q Y P T M L @ F N Q#C Q L M R R T K I G H J Q H L L P S R G P P X L S Q L V L Y U Q O O M P U M D K O K N O T Q I L N J D N V R N L K Q M J Z G R F R O P L N M R S M L Q L O Q G P J T V K U T H R N V O N N T N O T T O P V P P H K Q Q T R N S L R F E Q#\ V M S P N H L M P O N ] L M U M O Q M K T L E F(O K N I Q K M N N H R P M O I V K M N V K P J O W N L L&# P R P Q I K F,  X G R P E R S J P V L I O&~ G Q I T X R L P T F I Q S M R K F N T R J M M U P Q R U K C P G ^ M ] P W S L K P Q L I P R P N(" K K P K O K V H R S M O G X M M U T Q R K O R W R T L G Q S P R X Z P Y H R Y S Q S L ] K Q H V J M G N Q U N R N R E R L I Q [ O H M X O N J K \ W Q K#  J K S S K P S S E U N R J R U T N J P Z O M \ T N X L N R K S K N E L M H L L L W T D E I Y S K K M M P K O L R E T U P M S T N H Q F P P K Q O T V M X R N O N S U Q N O P V R T L K J M V Q R L P P#G R P K T M S"o T V S R D S X O R P P H J N I O I S J S R F S R T S M I R O"k S U O J F R Q Q \ O I V G P L K N L V P M N N U J R X I F A M H T J H O V T T F Q R Q M K A M L N G V M H P R R E F R Q R R P Z Y R K R L N S Q D Q G T O P U W B P P J G Q N T K Q J O U R K S Q B G T O K Q H E J U L G J O T I H T P P R I G M T U V K H J#T K N U R V S M R F W S P H R V Q U N U O N H Q O R P S U R N&T K T L I R V R L N K W G U O W O S P P G M L I P Q Q V G F M P P U Q J K I L R S W S L M Q I H S O N Q M O N Q M O [ V T M U R P N P E M P J N K F K P R S P S K X S M Q M M R F U I Q L X N W O W O R O O Q T [ S N O P V L I R O J G O O D L M M M N O U V C,P I I N V R N P O X I P O T P N P M Q U P Q K H Y T J K M L X \ N U P I Q M P O H N H [ L N D#J S E R P J P H J L F U L M S Q I L K V S Q F N O Q T O Q K U S R O W J R N O U F M L H S R S I U L U T L K S J T F Q G O M T K R K T O I H M Q N L U K N O N S L R K S O X J O,f R N W S R Z H Q H L Q P V P I Q N Q E O U P K&g S O R U M T Q Y Q R F P N W R N I F J O Q M F T M R R O S ] K O L Y O X R L R S L R O N P K&- Q M M K X K U E L R O N X S P [ N E T S E S S @ L S$> Y Q Q S O \ X U(~ U Y F M S D K W H J L V L Q$a L M T S P N R I M M O V I R P J M T R R M L M S W M M M L N O K T L B$0 J M P H R#j M O T K N F L M L E K S O H P O K$k N L M W L F L I Q P Q W N P K N J L S H J J M K Q(9 N M I K K N T Q B&- J X N X S T R M N I T L F E S R V L T Q Q T T U L O H K W U F U L P L J M E R D M V T U G Q K Z J N F K M L Q R N K L F O R N P S V O M H P W Q H U P P X P M U K Q Q M M T R K G D S O H K O"` C S Q Q G O S J K L R R U Q(~ J R N M L V N R K H O L [ M N I M N M G L N S L M L R N M L L Z T Q"C @ J R T U R M X P P M L P U X R O O R N J P L L M Q M L N O S P V ] N K I T O M S U N L P N T ]#A M J K N L L J P V Q K O L O T J O P X Y T T T J T T Q T Q U W Z Q S L P P R R H K M K T E N R M Q C S,I R P N L O Q E Z S N R J M Q K R N O O R L N J P S N H I M O W O O N R P S G V K [ Q P W V S J R P P T M S O K K X T M K Q T R P R N M O V P N U T I R S G M O Q Q J K G I N R N L G W I S P Q Q T Q T K O P K V K M O L F O P M T V M T C L P L P F L K \ G M Q O S N R X S P T P W Q J I Q K N L L L O P O S V H O Q M U M F B R Q Q @ M E S R J I W V N K S P Q L O H S O K E L N P R L O J K N Y M J O U P D L Q G P Q I T M Q M V K N J L L P R L S Y M O @ K L K N X J G K I L Q P I Q T U G R A L T V Q T Q P N K L N P W K P F D S Q M _ R T J V(_ P M M N J M H R T O Q T N V \ X Y T Q K R Q H H O P T N C I [ L H N L P K P X N W H N W H L J S K N L R H H I S K X I O V V Q L N P Q V W T Q M F L P T W S S F K I V U W R S P P T O U L N G L P#[$j ]"0 N V N O V O P M J T O N A S J T J M P K G D J L M Q H N P R S N L"< N F&2 Q P L R R J I O N O Q K P Q J J O R V L K R$/ I P O \ S S V N N Q M P O P S R T T O J G L N N Q N S P#5$2 C I K R M M X P Y P K O N P L S H Q A M S Q T M P K S R M H N R O S X U S S U S O M T G P L R J M H Q H P G R V O Q V C H G P$Y V H K U Q J K J H F J Q S S Q Q M M I W K P U S P O H O I S M Q Q Z M V T N R V W V P Q U T N J S O I H P I J J M T U G Q S N G M T L \ K S L O S Y I N R O P T L I T N O I N I J S Q T Q G S M T S M E L N Q T S"T K O M L N N M O S O J U M X J K I R M T M Q J Q P W R N K#/ I G V O M T J Q T U T N H O T O P S S N J R T G N F T H([ Q N Q H W Q T H F Z P P M O P L V L W D K U P P M M L O K M K Q O Y L&_ P T N J S Q T U V O S Q V T P K O H T Q L R K X U V R M N N L Q W Q P R T X P N R R G P P M N N N J J X J O Q P J#M Q E N I Z E X"O O X L Q M U W M O V N R F H K W S L J P J K N O O U O I T K O T K V J U J C Q L V G H P V L M W T N [ J X S P N Q V Q U R R I M S O W N L T R S O N G S L R E S O T Q Q M O K X M O R W J P J R F S R V K N K U M M P J S N O R S R L L L T P H P P T S Q Q V P T R P N W U X R O G I L R T L T M R Q L P N P N N Z I N R I O L H K T L S V(M N R J N G K Q T D S K P N I R I F P I W V M U R [ R W Q L W L P L V E T N#v T S L P M R"Q O J R N M P D I,~ K R M H L O X M D P P O O L K T S V C"G O G K P F V P F P J G G L N K Q F K R P S W K R P W U P S S L L Y(D H R K P G Q P P O L S G M P S V S H M H Q O H T F I K L P G G O R R L,  M M P J P,u O V V T R K P Q O M R R W S W X R J G N R N K L O O \ N L O C Q"m N G J Q P L K Q V D N K W O L K M O Q B N W L S M L L K R U X U M R Q O O S P I T Q G H N K K T J N Q Z F L L T P U ] J U U P Q U L B O L O G N R"t T L Q P H K \ C D Q R M T D R P P K E I M S O S M R Q J E N N C U Q R G W K I I R Q Q O M M K R U L O M Q P O X L P O U @ S U I E H S J P Q J Y Q P K P H J Q P N L V W G R R R \ P F T C I,P L J T N V L K V L Q W W G L M P N P M L O M H K J H K P E N H M X L T J N O P L J M J X(t ` Q P V O O J G N U#N V F,3 G K N P U T S H N I N M E L N V Q K L D R L I R G L L K P K R E K P P U L N P Q I P I N L R T P Q O R V P(  D E L R P J M V Q Q G K Q"[ P P G O Z T L U J J Q Q P P V N N N M M Q Q O N S Q L P L L R Y M P O N,  L S S W X H R G S L N P X I F U H O S V G N K N N L I N X M U K R Q W N S F P P V V K Q T O Q T R M T P V Q L V O P E R [ H I V P Q P K P Q L P K I Y H L I J Q I U P H S O H L L I R P L U J L,6 P P O K K S T S,0 F M O J M J O P X N K Q J M M S N H I U K I"X W R Z C P M M T P R T Q Z P Y ] M W H X"_ S T O C M L G Q N T M I C T P P M P M F T M O P"k H T J T X H V H X M E V S"8 Q O"B N M V U N Q&< W W Q X O I L Y J X S M Q I F L Q T#| T F ^ S T X J B T P U K O O I T K P W T O U M N J W S K G Q Z H G P S N M C W Q J N H T N Q J E [ M J M R Q N [ M J Q L P I T S S P I D L K L X O N O H K L T M N Q V L L I Q H H I T R J U I S G P W S O L I Y @ \ S N Q S U N O O K I G O M R K Q I H O O S W H P U S M R Z M P V V T W M E R V Q M S M O N T P Q Q A T W W M K P O L P N ^ S G O S R G N M L U S K J K H V L D B L W Q S L V J U M R Q R N T V Q P T N L U O H K X T F Y O I V T L T R T S O J F I T L K N I T V&n P I Z K ? R I S Y P L P&b H O N R T W M Q Q W N M T T N K M P M L Q P I W N N M U U F K S Q F M S X N D Z M R L Q ] H M N H H Q P T R M P M R W P R O N I C R J F D M J S H R I I R Q R G K W M V O H O Q J N O H M S D N N P Q Q O J U W I O G U X L P L Y U N U O L N M R N Q R I K T Q P N H P J V O Q S J P I O P S L M B W N V H I R M L R O W R J P L R M L M D R R T Y H E X L Q I R M K N L R V J L I S N L S&! I I N,~ L T&! L ] U S E R O"J H O Q V P K K H J G M T K$U [ Q L K S Q P"g,< O L K O M T L S J O L R M W O V L W J N J M K J R L P K K T R \ Q L M,W R#W U U U Q M M M J W M S J P Q S M S R O ? O R P R R P H L U J Q X O U N Q G I K P O U U N P L D P L T H I O S Z#& E O Q M R H L G O J I R T T L O G K L V P O S U I#~ M Y U B R M S M H I N V F P R I R S E S R L Q T T L Q P J P I O J J M I P I L P M O K L J a S S U R Y H N C N C J T W X I S R S P S S Q K J O O O R M R X U Q L R W J O S T T P G R M R N P P L O U L S Q R S T O R P L P V H M O T K M I G S L M P L M Y V N I T F Q R Q T O M&~ K F E Q K S H C H J P K T&K R M Q"o V V K Q M T T R N R L,I Z R O O P Q I Q R J R H S K T Q P T Q R N P I U I S J X T J N F O K U W M M X R T R R P S L E J U L N K I N I R I K U E Q G I N N Q N P N M J S E J [ K R S G J Q K L O Y Q L L J D U P \ G V N R G U Y N U O Q J L C U Y P W V P Q G O H Q N X L M T H L N O L Q N N P S M M P T P M S U S M L R b R J R R O Q G L M M Q F"] L L P N Q R D N J R E L K N L T N J"f K G R U P K P L$\ R U V L M N O N J P O R U Y M Q R T R C J S M S N L K N N [ N M J V N Q J K G U T Q T M O P J O Q Q H J [ K Q U Q F H"  B R K L O T X M L P I I R N Q N T C R I N O P V P M L O U T N N Q N"; R O O C P G W G T H T W I K S M L K I W H J T P K O J N J J O O J P Q Q P L P F G O P P N C,~ Q G S S J N L Q P S E [ M P G S S P N L C K J P Q N L J O Q S I Y Q J Q E J K J C L J B Z M H S P P M L Q M U S C N C H S P Q S V H I M G Z Q O P R G M R T M N M P E N W O L C N O O U R I S K A K N L S H U P T J Y H H R K U Q O M N S$= I K L K K J S R R J G M ^ O K R W L S V S N L S P X,  U P L P O J N K H O J S O T E(q T J N M H O I Q G P L M M D U R N F S O Q S N > R L R N J M L M N ] P T M O M O J O R U O O H O P L Q O K M N S W F L F L G S O N O Q K N Y O W C O N J L E H P O W J N N E L M U(d P I Y O F M F R P M O O J W R P O O Q L N W M K R R L I R G K E S S S I Z Q U F W U G N Q U V L L T L L L D Q L U P V R M Q P L O S S M K N Q P C Q M T I H R H F J R L Q G X S O O O X I Q N Q L I S Q V N S H T M H N N T L Q N X E O N X H I P L O L R"r M V H J G S L M F P P M S I O S E Q L&6 F M P E K R Q R Q N P I V I S P G J M M X N M R U M K V X N O P O V N M N Q W U Y W M J M N I Q N U L W O K Q M H J S O W L J T L T L O H L O J V L T M Z O R S&  O S N#` P H N N N K P J R P L N S O V Q Q V I S M N O R L T [ M N P K R M J R R Q J R J J L S J P H Q"  U S M U P P O M Q U Q N N U A N R N K [ L U N N O S T H P Y L K J E K U P K U O P I V I T L F N S K L J T R J Q U I I M R I Q P I N M K R K P O G P K N N L"F X L P S I M Q N Q S M H E N X M M M M J R M P V Q O K D P L W M(  P P R L O B L N B P L U R Q P U W J S P V O U F Q O M T L N I N F N O J E Q T$& T K O T M T I D I S L K O H Q O G S K N X G Q V U S I T N J N N L Q O D P L O W F O Q U T J P P P P O M U Q M Q U T Q J P L M Q U X") U K J O S P Q K P J D M U H Q K(  O P R Q V S L R L P R J M K G C K Q N T V W T Y Q U N V S I O P X L P O N M S T U W R L T P V [ M N G O L Y T Q H I J D$- S P S D S N U S S E M M W O M L K P O N P P P G N L Q P O H M I Q J H G G T H K K M X M M Q X I I M Q M L N M N Q Q H M&\ S R I V S T U J L L V \ L Y L J T H P L Q J Q U M O Q L P X O X [ W N M @ N Y V P D R Q U P O P U O J W T M O U S R P W T L#5 L O Q T U H B I Y I I W Q V T N O O W J I K P G I R H L R L T O J L N J I L X N Q U P H D ] K S T P O Q S Q O E T S"M F T T Q P V U O L D N P S P L O L S P R I J P F P E O M(>#\ P N W S H V R S L G Q H N P N U Q P X T R U R Q N N V K J M K H M S J R P M J T J S E S V P P K N M U Q G U K H N P H O J V Q E S N R Q F O M T N R L K H V S L P N K P S V N O K K K H"t K I K M I H F K U T L H K O R E G M P P K H G S I I Q N Q Q Q J U V"` P Q L O X [ I T N S N K O Q N F J O M M W D Z Q M P N O N P J O H P R O U R Q N \ E S O P E N R W T S M I U O L L D H P I S Z M R T H T W R M P K C Y O L Q J Q W S P [ Y K S E S T G P \ R R P Q T O N R M [ Y H O S T N Y Q K M Y Q Q Q _ J H P U O M R L O Q P Q P N N G Q P M R I D X"D J R H R P L K H H M T T U V L H M R _ O O O N P Q N X R N O N X O K R E T T V R R V K O Q S M P L P U Q I T M I P R N J [ K F S Q N D Q T P W J U L X N T E U L O M N P M J P U N M U W L H T S O S N N V T O W E B N P R N J T S&r M O R J L L P [ N R Q J Q M O A P F H P P R S O J K M R G N O O P P J T L L R H O(0 E K \ Z H O V R O X O R [ Z J W L M ] H L W G#' W H J I P P Q K E N L K N L Y K O H R P M N Q M N P Q Q G R L M R L P R Q N M N M O T H R M M ? K J P Q P R E K S H L M K I(H G W T L K N O V K L R K I Q T Q M P H R W R I L T M J T K P O P R P R T ] K V N J I X G U M R S S H R N S#G P L M J K I O H I R J L Z O N K L O T Q R L N M S N I S I Q U S S V Q#= P E O Q P Q P J H M S M P M O Q P K H Q N N M S Y K O N I V L O S K W P K N N P H J Q I L H L R R H L M N T X R&P P H T H R X I H J V M N Y O T Q K L O O M O Q F P L M Q K Z I G Z S Q K O K C O R(~ T P M N H M M J T M I Q N ] N T"p T L R T H J J N O O N E W U I Q T O N L L U K K G K S&i M P O Q T M Q O M S L U M N M P F R O H P K N P U K S H Q O S T(  L"L J R S L E P K O Q U Y Q H M V U V U R&7 I [ H M L M G I [ M K O Q K O R P P L L J R S K T R R L#] S S N W O R M N X O S#T T Q L S P N J J I L D N J T S H S O U S P O S L X Q J X P R Q U P U R S L M R Q Q N V S Q N Q R C U X E R I I L T S X R P P O L M X L Q Q O R M L P"m J O P N L K Q P J S Q K R T N I L W J V [ M O T K N K L I L L M K E V O M M K H R U C P P H O O U G V Q W T K U M O L R H U Q S J M T L V K P P M T G M N S Q W R L X J G R Q L P N S S O N J N Q W N H P B ] L Q P X O N R K X,W I K O G P J L M P O G F R W"R N P K L M F L M P N O T G M R W O O I P M Y R S K O N(B Q H M M P O J R S M T T Q R P M L F J R R N O L P Z S G S K S N T V H J N M P L Z N T A L H Q T N O K N R U M E N R J P K O J M N P Q K N L M O T R Q W K I T M T M Q O K R N J T O Q U N F L M L L I R W V T R P R R H R Q M M K X R N V H Q [ B N H L P"f P N F W N Q({ I R R H J R L @ U N J R Q D L K Q T K I Z T M J N J Q J X L Y Q G T"] O Q K Q Q Q N < G U R J H R O Q K O J L M O G N J Q L S N T [ N M R Q O P M M Z#P P U K T I H Q N L T V J M K K M T H I J R O O V T U K U E Q P H T O Q M W N O T U L V N W K P P J O O M M Q P W P [ P O E L P O G G L K N J L H Q \ I P S M ] N P M T Q W I L O P S R X I Q M O T R E J R [ S S W D J P N H Z L L P L O G Q N F P P N N K T P P K M Q W [ P P M S Q R L O N L U P E J L M U O M L O O P M T&R N K K P P U N L S S I M Q L K M R S Q ^ Y R R S M L R W P Q K W V F I N J K D S K Q X M M N D O T P J L U H T P U R F S P F N R R Q U W F I N M M N X M R Q U O N K M N T W O Q L T K S X R O L W K S O D M H G P K J N F M N N H T I P M S J T M F S P T P N G V O F H K I P J L Q F I S Q N R M N N M M O,y M ] O V K S T U U P M T E L G U O R H N N V Q H K T Y N I Q N Q P M S N O K R M O K S T P Q J B T E O O T S K V O S M L S K K Q P U#A R V Z S N P R K T W R I R O L G G K P W S K O O Q X J O V U K G M V J X M P#< S S N S H L K U T L#? V U S L I K M G N W T X L R Y S N T S L L G R E R R F L W S E V T J N X R K O Q K N K R T U L W W F P V N H S T F N H M R I N P G Q V#t W P C M L O,C O N F P G O L U E U S J W D K K M N P P$K L E K K N U M K T O O K K L R M R Q N M N J D N N Q L P S I S Q C M R L K G J S P L I M E"e U L R Q R N R B L R O M N O K T L G I O R S S O U ] Q I T P R P N R T S S D R P P M M P V N O L N P N T I Q Q N H K I I V W @ I M U R P R K O V G J R R Q M Q E I K O S L Q O J P S G U H Q M T P S F W L M L X M O I K G P N N O P I W G G M J H T M S K K P N T M M T M U J V S W T N D O M O T J T N U R K R Q R T N N S U O P O N O O \ N U V N H R L P U P P P Q O S N W T W G L K S Q N W M R R P G G M O Q U O Q J Z R B T J X S J H S L R O Q P H H P L K Q T W L C M R M K P J R ^ M I Q P M O P Q S C S O M V P S R R g ~ ~ ~ i Y O S W G R L J P S S R M K J W M R J Q S M Q L S Q K R [ K R I K N V S Q Q S X M T O G S M W O I U P J K M I H S V O F R M L V L M P R M M K N R I O Y N M J F I R P Q N M J J N M Z K R R S J N P N Q O K N J Q I I G O H K N U V O N J N N N L [ N W O P K J S Y R G T X I Q N N U O J P P J U O L O F N S M U R R E Q Q L L O M Z O H Y X Q Q F O O M P N G O O N T O Y W M T O x! " ";" !  ~ Z L Y N P M J Q H K N G K R Q V N G T Q S O J K J F N P J M E V K N I J K T R V Q T N P L P O Q N R X K U J H J O N O O Q Q P H R D R U R P T P G J K P R N M O"] H V F E O Q K H$  R N O N Q [ M O M P N J G&B G U N R M T E N M U O S ^ O Q H Z S J I W N G N M W N G P O H F P O N N K N N H K N K J N O K H M Q O V X O R ` S S S K L P R L"k R Z I L I P N H P T M T I M V q! "~& '~& # !  b R G F L P K V P W Y M R O Q U L N S U E O Q U O P G W I L W R ] S R E U N U L Q P L O X Z B J P W Y T M U P M L S G T R W S B J M R K N L W O W P J N R Q P O T I N P V U L I N W O X P E F O S J R I R M Q M K I L Q R K N O M U b F I K H Q R I R L K H R G W J S K R R V O T T S K L ^ O T I N H O R J F X U S J T S L N K L W P Z Y O N Q K J R J S W J [ N K P U J O M R ~" %~,~1 ,P& !~ ~ Q L R L Z S M K M Q Q O T Q M O L U N G R Q N R U P N G W b ~ ~ ~ n V U J L L V M M E V O M M N S W _ K S P O L O J N H J T Q L F O T Q R M Q R P K O T T O Y I O P O N Q O I Z S M H K L M O M M Q L L N N P > V M F T P N I T L U P U V T R K M K O Q _ P R N H F X T U I J R I Q M M N P M K J P S U U I N X S L Q N W R G Y M P R U L M X ^ O U K T S K S X M P Q O P L J ~"X'00 5 02'~"U ~ Y M L Z P I U V Q Q K O Q P K ^ O H \ L J K W M @ U T V ~! " "c!~!  ~ ] M Q L N V O N L L P T Q N I F O V O O P O O O I P F K O B O M T N M [ N Q T Y ^ K Q N R Y N O O X U Q L O K W K M H K T R I T O Q R N Q T R U K D M Q M I Y O P N Q Q P Q N S O Q V T T F L U R Q K L U X P D P A S N I T Q F M O Q Q U J J U U V H M I P K K J S Y#T K L I R N F R V#d J O L N N Q U ~" &B,k0t,~& "  ~ U P M L K K J U N L C M H X I(  I H V J P O U G N Y \ a! "~%~'B& "~!  h P L Y P U R V Y \ M U J P H U J Z P K E P X H U G Z a Y Q U U R P P S L N R V N U U J T O Q S L K R P P [ R P N R V P Q V O S L R Q Q E G U U Z R R Y Q P K K N L R R T K S U Q O O J T V U R M P S I O L [ O L O P P L O T [ S Q D J P E N K M M P P @ P N K O E K I I O R Z @ Q W N O S V L L O K R p! # & '~& # !  c S X I U R Z R F N L [ U M R O M I J E Q M U L M O P S ~!~& ,n/;,~%~!~ ~ T G G P N U J M W T J P [ J W P O T N Q O S I S W v ~ ~ ~ p P K X M R L T M S R M G T G W L O W W W V _ J P M M J I O M D T P P ? I T \ T U L R,e N S M L P Q O O J X T R T H K H U R S Q P N W J V X V P W J N S P R R Y d t ~ t d a S R I R S L L E F J P Y R K I$  V Y N N N M Q Q Q T Q L U H W J W ~! " "." !  ~ S R M U R D Q Q M V O K Y W M M N M V T M P L T L T P Y ~"]'c/~4q/~' "> ~ M I M S G J Q P R K Q P M P I O L L M P N M R X v! !~"N!~!  | V P F L Q C D H I U V ] M K T W"G O P N P O P R C H P G I T P N P(  R Q J M Q V K E L K P L&W S R R K Y R L T C H R W J S Q I W K T [ I R X N O L L L P Z ~! !y!~!W ~ g Q I N S S J O S N F L M Q M R V F N Q X Y L P L S N J M K N Q K I [ l ~ ~ ~ [ X X O W I M N M M W W I Z Q#Q S R L O O E I T U T S J H P ~!~%~,^/~,K%~!~ ~ N O S V P D P H U S Z Z N T J Q H L E Q M J N e! # %~'~%q# !  m R Q S O M T M S K T ` N P U K N N I N Y N L R J O#/ R H N S J S J O N Y K P K N S M U X Q W H [ O I R R S R Q U M#, P Q Z L J P P J H E Y J P K M O W i ~"&$B%@$~" !  j J T L G Q Q I P S F R N G P O T W O N K L T M Q M F R U G N I [ S T X O M K J K D L M T K ` Q Q S M V U Q K U R G L Q W Q G P R R N S s! # & ' %~"~!  k Z Z L I O P K H P V G X R O Q P R N T O T H V ~!~%~,S/~,?%d"  ~ N Z U S X U P O E O K R I S S M M K G Q U L S K L M W U L H K J Q R S O M P K C F M U K G J O S O N H O T K I,W S J H N M L L"Z R Q V I Z P O U O U R q!m$U),+~) $a!g u P M T M K F W N N H T Q O K P S L [ I I G O [ S O O O N P P P N N I Q Q U M M M R P O D V J L S I X L O P L [ N P D N"c O G U O R L L _ ~! " "Q!~!  z W H L N M M L M G"J S F X Q S N K K L Y O M R S ~".'U/ 4~/l'~"  ~ R O R U D N T O O L Z Q D M C A L J Q U P N T I P R Y O O L G O O S O I P S [ S O J V N H M G L O O J R#z K N I T J R N N U L W T K P P P L D K U K W ~!~%~+~/ +f%~!~ ~ W P S G U K P O T T L M H J M U U R Y O M Q P L T P V R T I R S R V I N I Q B V Q V U K O E R L R K N I P N J N Q O T B I K M P N J I Q Y i ~ ~ ~ n R S R S > H F Q O S N U U L J J L O R S P I O H Q ~!~%~,3/~,~%~!~ ~ \ T N P W S T M N J S Q O K O T L Q L M R H P M M G R X R F P E M S O M S S N Q W V G Q I R S T I V J#d M I K C Q O M L P Q P Q G U L O K J S O H T V ~!{$ )++~)3$'![ l V S B V W R L T P S E J J T O P K O O O M G N L L V R M O V N L J S V M I N J Q V Q U H ] T R J N M M N T O#O E P T O Q T O H G M P O N P N L ] N I X Q U L S O H R P O P N J M M P C R T K P K K T O g! # %~' %~"~!  k ] M Z T S G O Q M O R N I N N F S P O T N O I P N U Q L K T I V O I T P W R R M U N S P O V K K I P Q O O P S Q R H C P I K T J L X U S M K R O P S S \ ~"0$/%~$X"  ~ X X N Q W \ G M Y Q G K V I S L N T J R U Q V S G D I U W G I M K M U Q P S R I G P O K V Q T H P R T Q M Q U T I H Q"  P P P H F B K J N N U P Q G K U O X N O L J N H Q G V M V F O T V P I P K W N Y P ~! " "E!~!  o \ P Q T M K Z Q K I T L O P V T P Q L P N H V P M&9 S R Q R$0 H W N M U K K O V M G K W N P P T W S N O O E V O W O O M U S P Q ? H V R$N P S M Q P N V V m ~!u!~!g!  w V C Q O P L L Q K I S K S I O Q N R J L X J L L U O Q N R R I L M J R L Q O N L G P I W Z M M F W Q I I J D R N S L G P S U V P U Q P K W ` Y N M R M J S O S K S L P J ? W M Q K R Q&9 J R H L G T P J N U p ~ ~ ~ j N O T R J H V O Q J L M R S R P V S W P O M S L O L J L P J P J#W": R T G M N Y P Q K T M [ T H N O T R S K N K K O T X,f L S T O K R O N M W T J [ M Q E H V k ~ ~ ~ a L T T U O M P J K S L R ] V R P U P H L M I P S P N S H V I S L R N U L L M J P K J N M Y L R S O Q Q I O U Q J Q R N W P N Q R T N H R O R R O H J R W G T S Q Y P Q R O R N O K J I O Y N Q K Z I M T E Q H X W X S N J R H R O N W M Q Q Q O E T L S S O N P O Z A I Q P M S Q O O M U N N X T D T P I U H H Q N O < R L R U U R M N E N C T M X V M L R F P P H N P T O I P N H J T ] X Q V \ I M J N O H N U K I Q S S U L Q J V T S O Q"q M N S Q Q I K R H O M R S J K W N R S T V J A K E N R U"~ R Q Q K K Y U Q O N P M \ N O N K M U J Q P G Y L N T N L U P O Q S X R O X ^ G M G V N R R Q R Q N M R T H S M K M K N J R M Q N P P K M K H Q J N U P H R Q I N G M I P K K O F X O O T P J M N S J S V L H S M W M,C I L H K H J B J N Y H I M M T L W T F N M X O M M R T M S V H K O L O K P J I L O N S R U L R S P G R J K V$u E L R V S H N Q I K N Y O K P G U R M T V N K R H R N N U T N M O M O O L J X P G O F R T L J O Z F E D Q Q T N B G R G S M X R M J M X W W L K O \ Q P I M T U O J Q P E M P T J L M R N J T O"X E M K R R L Q D&h E R I T K O U L T F H R P N O V M J P L K M L S L A Q S O Q H(d N M I J O L J M S X S I O Q N O W U J G Q D U M N V M U I O Q X P S M K K L K T X S J R K U R Q T#c I S P U X L J D Q Q S N L I N J I F O N N L L U \ G M I V Q G N N U S Q L&s S J K O K V N S P O S U O O L H T _ V E M P R S T C Q O T R J H O L \ W I I H G R R Q B P M J W L N S N K T K J R V L N N N Q K N L U S O P L N M S L L Q O Q N X V L O S F I I O R S L Q M V S H O R V X I L P O Q K N R V N H I N P V E H G T O L F Q Z E O Q E K L P G O T T I Q I I M R V Q U Q N K N S Q K X E P G R I P V U [ ? N D L P W V L"L P T G O T L J R Q R K V T L L J M S K N O J Q N L W U V S R S L N T P H S J T P M T T#^ P N M Q M R P N G P T M W S R Z S S N T H Q Q P K Q N Q I V I R Q O R G T N O L U T J U Y S T L R P O K M P K X H Q H B P R O U P R K U L O P Q R O U J Q M R S J N N F N T W R P H J P P P T L O G K S K R I K J M U L J O R V N T O L J O Y S Q D O F H O P Q Q H M S U Q Q T O N N N R R N R N P G M H Q U X B M S S K E P S H R M O P N Z V R L R M O J F Q M I V R J I S M V T J K N V M O D M R Q W L I P M K P L \ P Q N N N L K S I R Q V N O O R Q M C P Z U I R N N I I U L I L M S P N W P Q R M T R Y J M N U T O M K O R M U J W J G Z N S O K G H \ K O J J G Z L&4 S K Q N \ G Q N L J I V O R O Q K J S L N N W S K U O M W N N T M V G M V R W O O L L S S Q L X M N O"I Q U F B N P M U K W P I G Q M Y J R G T U K G D Q U F J O J O J P P P I X S R M P O Q P J U I M S H O M M P P N R T T N S V E [ P U S S X O J V O M O N [ P N V P V O H H K L M S P \ I O G P Q R Q R S N Q J S P Q N N R,  U N S R Q P"~ P P Q L O Q N R O M Q X T N L S K M M R K#l I S O S P R S P W O P K T P M Q W L K O P H S P E K O T Q H T N Q R Q B P#  I J \ K T U P W L P P P N I O Z S P G M N S P S H R M N H R N I L T N F M L S L O O R J R J T K T M P P Q N K"] L Z T R G M M O V E J M V R G M K L R S P M N H K S I S E [ J R J G L M E J M H P Q L R L N Q T J S O O W L K N T O O Q H Q I K O O I Q T J O J L Q T K V O M P N R Q L J U V L U R F P I P N M I P L N N O F M K P I K N R K U N O R F [ Q Q L O P S L L M J N K I Q E T N K X O N Q T M F P J J Q O J N R J Q M X N P S L L T M U H U F _ T K J I P S M S F P N T M [ I K P S L O P D V C L V S E I(~ N F R P Q Q J R J,~ N N T K E O K J M R R G N N I N O I P U U K R I N O P R E T S S N T S T"c N H T L I M T P T Q P X S O O G C J O Q O P M M T P L S K K Q E K P O Y N R O N J Q H J R U E O O ? J R R L N M W N,~ S Q K L ^ N N F M S O L M K Q N [ E N N W P T T R Q R H S L Q L N R M U R S R X Y Q G R P N Q I R O W S M P U Q R O H R P S&l T H R M G H J I Q K S J#< D O O G M J U G U O O R N K R N O U J G O J N Q M H L U M [ O K J L Y L P M S O W R O S I N N P G N O G Q N R T K J O Q R E K H I O L M S S T K S J N P M P P Q J T P L Q G J U S X O G R R M F O U N N N"~ O U I H N T O M P R M Q K O J N M Q Z M L P N I J G S S C F [ P H L M T G S P R W Q T J P S O R Q I P V Q Q O W D D L L M K R Q J J V O R R O U M N P X H N I K P N Q T O M P K N L P M R Q W M O I T V"d F H M R O V N V G M F R T X T N U U M I V G R T M S U O P N V S K Y T L N P N M M Q M Q F R M T I R P O M P P W L P M R Q Q S P S K U R O N T M N T L L L G K H T K H N O I W N U W N L J V Q W K P Y I C K J T N R I M T N R Q L R I S U K N U L S R K R G P G N V R N M N N J J N F F T P M Y T G T D K X M L P S T N U S R K P J V H Q K S Z P R F O J B O O H W N Q R V V V M [ O U Z S S T O H M U I P L O Q(r K W"d L K Q M N O K L O K"Q M N O R L Q V R I W R X N L Q P R K U W Q T N Q H P Q T Q H Q M O N O P P Q O H O T P K M R H T O Q M M R V M Q B M O N T D R J L P R X J I M I H P L J O F R N X N Q I X O P R Q W"~ L R D G G S N R S U T S U K M I G P L I"\ T U W S O L P J W M N M U T N J N P I ] N V T P Q J N J F Q O N U R Q Y T R H G N S U Q E Q O N U R O O P M L V N L O K Q I P Y U P M F I R O N L H L R N S U J M I N#: E&, O P I Q T Q R V M N G I R M K T M I F R Q V S J S T U M L I Q F U O S T T R S U T Y T I P J J R Z P O M R O P L N L U I M V P R O [ J G N W L W R K I L J I P S L N,~ R L I T Q Q I O Q T M U T S S X M Q L N R Y T O C J Y M N T L"X J U I L N S W O O N M U J V O J P W Q M [ J I V S M H I Q J U M O Q T C Y O Z O R J O I M X E O R N M S J G T M M F Q L Q"^ L N Q P F Q K T I M Q N N J K P S O S Q V M _ J R U L K Q O M H M O D P I P U N P J G R X T W Q N R L O D M T O Q W J G M L J T S L S N W"q S R N J O M U Y K K W P S P G ^ M M N D Q L O J L N T K S I Q C V M X K J R S K S S Q P T E Q N Q V P L R T F P T O K L O S X R P T U F L M O S M J T M N P L M L N O N P L J N T O V N L O H T S,d R H M [ R P L N V G M S Q N"S F P U K I W L N P V \ P J T K I J Y M J L P U T N K P P M M K M N O O S R I E U N U N ] T N Q K P R K L J Y P U T P M T [ M O N L K U P G K W K N F Y J M J N Q K P T O R L"; T K L T M K Q ] U O M U X P M O Q P T J T U C M L P E P M K P O D K Q P K I V N U Q H O Q E W V K O K X V P G R Y X J R I Y Q N M I M S F S T O W P G J F H J Q N J N J R Q O N M M G O U M Q R R P J M O W G I K U H T Z J V K R Q V X F S A O G L M M Z M R O I X R R H O Q L G F Q K [ W N V N T M S L L O Q U P I Q K P N V O N(~ S I X L S N V W U J J P P X S J O L R S T M P P R V L L Y [ S N T N N L K F W N P M M P A N N G M T P H O M L S O J K M F P H P I P N M H L H W R J R R M P S I L M P Q K V P H M G O O R V P P Q I L M S I T Q P M S K K I N N G E N R M G U U K Q V Q S I F N L O S V O L Q H K R O F L Q U M R J V K Q X M X R L O F O O N R W I L N O Q M O S O O"Z E I U Q V P S Q H M R U T T Q N L S U P R S M N J M J N S T S O R T J Q H M M P Y K N H R T Z I O V G K N Q O L H K U O L L P O Z S R J R N N F J J O G(J K T J M S N R X O W X S O U K J R E Q O J P T S T N I M I M R M Q F I Q R R V R N T K R R A K V L [ N R P M Q H M W I C L O F Q Q Q L I P O J I T [ O L O E L K S T G J H P [ O O Q N D U U R V R M W K V M Q L V T T R M N W O N T P J L U S M Q P E O S O K \ R R P U L P N O K Q J S V K Q N L R J R T S M W J R N X F T K M R X M Q Q M R S S T P [ S Q M L R X N O N R K K L L O U F O U X O I P U V Q S E T P K M G N T O X H L R J T M T Q M K M D R M B L Q Q S K O K L P U X F L K P Q K P M S X H L W R G L K O S S O P S S H Q M P O R P U S Q U N K Q N J F J Q X S I K U M O N P X L Q M O I K L U M J L I L K O W V Q R W N L S Q Q R N Q K R W N T N O O S P Q R I R K P T T Q J L U M T R X K R B O Q M M O M T Q F N C N K N O T M S Q L Y B D \ T R L O N P N P L S Q P N N V M E M O U J K J I O T V M N Q I R M L Q R S N O M R W U N L Q Q M T M J W V F S Y G Q K O N L I I X X P > X H W F R O J K S O O M ^ Q X F H N M L H S P Q S M T N T Q O W Q U S T P S K X J U L K U X N Y Z J Q W K O Z L J U T I K R U X D H P O T K Q P I Q P R S K W @ K G L M V T S T Q I J I G T J O K Y J S J K P P O I I L"8 X L J O K Q F O P V G B P M N H N I T H S T S Q W Q L R R S L Q N N K K L L N T O"- P E M M J L M T T L X N U O R [ [ T Y U R P U R P T O I Q M S L Y R O P N Q R Q K O G H O L K J Q R G H V S S J E O M S L J P R U A V O F M L I M R T O H U T Q J N I N v ~ ~ ~ m S Y J H I R Q T R Q R K H X M M P T Q O L I O R I T S O N V R T I Q S L J G R U S I S P J T S Q R J M O [ M Q I N S R \ M K J G D R W K M E T U N K W I O S J E M O L M M U Z I O I M P W S P S O O K M T O J N T N V M M O H J D N K \ q ~ ~ ~ b [ O R P S S P K Q S Q K S K&) C O D O O P O Q I L U L$7 H G L J M R S V S N R L Q S L U S N I N U S G J L T F O L H O N O S P I S ~! " "q" !  | U N O W X M M K R U Q Y K M K M N H V S [ S U M P K G U V O(O R P T T M S [ I R \ W$N V K S K N I G V I L N M I R X O J W U K I M O U V K R Y J V T R#5 J R M N D R S R M U O V O F M G P M T O Q P I R X H R M L L H J K K W X O X p! " "*" !  ~ [ Y K I D O O P V Q F T$I O Q Q S P K V L T Q M X"O L C M M G P H S Q U O N J P O L O a R O ] R K Q V N M E O T J J Q F M P S k! #:&~(+&v# !  e N W U H I H I T V M Q T U T U R P J K I$] S O N M D I P O U X Q G U G I V N L P S X > Q N K L I L T N Q Q X"B L A V U J N Q P L K X U W V U Q K G Q Q I H M Q L R P J G M N K P K T P N D I L K ^ O L$  K L P H X H N M N N K N t! # & '~& # !  i V N Q J W R P Q K H S K V O K H U K R T P P O M R N P R M S T J U H O P S S Q M L J N U W G K L J K I L U R M N M P N N N T ~" &~.12 . &~"  ~ ] M M Q K N H N O M R H K C S W M J S M L S P I H L R S G H @ M O R T G O H P I T A L L N Q N K N M N I J L P R Y U M X K L N I Q L M L L S,C H I O P P L N U L S I Q P X X P M Z S Z O W N H N S I Q L N T M W N J J W U W N X ~" & -%0~,~& "  ~ X Q I G F S J V O B O P P R Q \ W ? P P L S V \ V J M F H X V V S T ] n ~ ~ ~ i V W I R O N K N V V N H G H K R T L K N Q M ~"~(61~7!1~(Y"~ ~ ^ S T H E ] P R P T R I O Q R R P L M P T K N Q V N Q M T H U L P O L N J Q U W S O U T G Q U M E \ R K F U U R Z U K Q I Q L L K Q V L N G F R M M U N L S J J V P N S ~ } ~ ~ j Z K O O T I X Z J K Q M Q Z N M Q U M U I N U ~"m'~0F5~0k'C"S ~ ] P H R M I M L M Y X S R S F S I N U H S Q D Q O S X N K O P Q K Y m! " "~" !  ~ \ @ U O R L V P U$~ P M O O V S M H T N V ~" &N. 1~-~&O"  ~ G T H S U ] S P O I Q S Z N Q P Q J L M T J E P P K O W M H J K R P I S O W I R N W M H H W N Q Q S J N J Z T O O J J M L N L F U O F N R P O N N O I L W J M Q O R Y r ~!~" !~!  ~ T Q I H M U Y M P R H R N P G N X K T O V V ~" & - 1 - &c"  ~ N P M D K U G Q U T T K L(K O F V P K I K M M N J T V M W P L O T j! #"&~(P&~#8!0 p X L X S P M [ Z J K O K T N J K R O Q P v!+#A&j(~&4#1!  c V R L S T R F N P M N K R S F W R R Q L,J S P N N D M Q S R I N H O P R L O O M P X P N M M I X P P U P E Q J Q N N E S G O U S H Q P L Q O M Q"s J F Q M L H L K X h! "~%C&~%?"~!  h Z J P G T O U O L L E"v Q O M J X M N H R o! # &?'~&6# !  n L O I T O P H S O Q R R G F R J T W N P R N \ ] [ L R I V T O Q W ~" &j-t1~-~&s"  ~ U N T S M K Z B H W C F V Q R N Q U K Q Z }! !~"~" !  w ] P R K K G O H M T O A L U T M Q K N S S I O S R P M J S R F P P H M J S P P N S O F U G M R X S G Q D O N N N J M P G O M K F&H M P Y S Q S T M P P L P R O Q R O X ~!~%T+ .P+ %6!~ ~ \ D S U R M O T O K O J Q W O M J M P C Y O ~! !~"0!~!  ~ T M N I Q L N R J M P N G O O Q M N L L M L V S B Q M [ K K S N S ^ ~"~(E1~7-2 (~"v ~ [ Y J S S R R I P K S J S P N P L S J Q U X u ~ ~ ~ r \ R L J I N K P E O Q S O X R Q I P R ? L U O U K O S U#, T O W O T B S J H K Q H M F N O(x T K D W U P M S R I P F O H S O M H K Q N M U I V L(5 L Q S N M H K K O K [ ~" &~. 2W.C&|"  ~ Y O N N G T E A N P W P M U K L L J L G R O X r ~ ~ ~ f \ Y L R I S Q P N Q P N S J R O P$G M M R I O H U G U L K K O N K L W ~" &~-~1~-~&;"  ~ P R I U K O K V R _ L R W F K U Q V Q V T L Z V Q M K S M G Q N J M O W G X M S L S I M O Q M G S R R O N R K N P O U M P H K R N Q L U T U U P R J F P K G L K L O L T"K L R J R Q H P O K R E L N M R R Q N H K Y P S L U Z ~!~% + .x+&%(!~ ~ O I W M G K Q L N P K S Q L S K E U ? W D X O Q S g Y P L N P O I H G Z I P D G L O N V K H P O R P M S V X S M M X W M Q Z M m! # &~(C&S# !+ k Q Q L Z M T G N T O N N R G R G I Q M M Q N O N M D M [ P Q T B Y Q S Q X Q N L Q L O I P U R U N T F L H S N R R T#[ J T R M P P S J H H S K N P H H M N W L N Z O R G J L Q P S I F Q X Q O D P T Q M W U W L N P V N T O E m! "~% ' %b"p ~ b N K S W U Y P N H P P N O S Q M U [ Q R L J N N T R Q R Q N R O K N U N J K R N G T N P J F S T Q H K M O N L R R N K W J U T Z ~! " "]" !  ~ _ L \ K O W Z S N N S O H T N L T R S J O L U R Q U X N Q I W K K J O N O O I O M Z I L Q L P M S U J P O S I S M A E R N#@ N J K N P O J V Q R F J V H T M T N U P K L I G H M J P L Q P T J"3 K K O H D T H R T G J G Q N S K c q! !~" !~!  } T N W K N L Q J O R J U R M V H L L L R P H S K W E N L M N M Q Q S S U M A Q Q O T R P T O L W L S M L V Q L M I S S M S O L S K I } ~ ~ ~ ~ ^ I L R M W K K O Q K#Y T P M Q J P F N R C Q K N K K J Q N M V F S M M P I M R Q O Q K R H N M W D K T M S O O S N R O O P I L M Q O P D J K M M O K T R T J Q Q K T I O R M J N T M T P T K I R S N G M N K N T Q N R M K Q P U I U c ~ ~ ~ \ T T K Q M T V Q L N M J X I I ] N I P Q M U J H J N P P J X M L G L K T P T P H U N O C J S K N K L N U T K V N J M L N P T L J I Z V V W W Y R R L Q H T H L O N _ L I T W N U O M T N T M M K R P Q M T H T K O K W Z O N K U O T Z J J R V U Q J Q W R I Q F I P H O H W D R Q M J O O O H Q N E S O T H K N Q U I L J L P O K I I N M K I E B U V J U J K M J G N S O S S S G P N V K Y O P N Q K N K G L I R E J L L O N N J T X K K P U M P I O M W A Q W F G K K @ N X Q L H Q N S \ M S Q K N P O E G W E N O N P S V F N K U M T R O N K J Q J U Y U F L N L I N O J H R K S M W O L F R Y O O @ R J L O _ S O T R O [ J N K H S S Q I B U,t U R M U O K M Q M Z C U K P M,~ O Y P V S U P L K T G Q S V"W M O P O J I V W R U G Q P L U U P Q U S T U L M O U N I M L O I G S S P T N U M F U M S V G N S O X V S K N S T F M L R L K N T V Q X N L O O R K Q J P D L S V Q K C G I O T M M N,y X K N Q P U Q N U K I I G S O U N V P G R M O S M T V R H P F G R K T N P L N Q E N O K J T O H Z N Q O J I W K Q I S M W R M K M R V P P G N N G O W Q O U P M J N N O T S O N Q K D M K F V O G#- K N S M R [ P T I R L K M K W P U H F M P R N L$8 M O H R K G U J N R G L Z R L S M S O N C M R H O M M U S N N Q J H T B U I U E P M K V P K T O U O O U Q T T W I Z T I V O K K H N K I N L R R L U K O W O R R O T R O U S R I Q J P Q N M E U L P I L M L K K W A P W I L R I K O O V W Q N O E H Q A L L N L Q P S Q R H W U N Q#> O R Q V R R T K D P B M N S O K M W Y W P Q S J K O M M N X N M Q S P R H N H Q T T N P U J T M Z Q U O#A T L J N N N I M O F T M P M Q U G W O @ S X N V K U X U T R K N P T M C S N I P J L U P L K U R T L R T M E T Y L H K V O S N P R N K M V O X P G J Q T M M H Q L M R X V U R O T L T M Q M J S O P M O Q U U Q V M O Q Q L U M P I G R S M a J Q#H J G P S J S N O R N P O R R R Q M J W J V K \ S T O P J H S G K N R J I I P M S N P R P K W T V M G X P R K Z U O V Q O X F N Q I U N W Q R C O G N H L T Z N R S Q L L K P [ T Z O N L M O L V O M M F C J T J I F Q J K Q L T X J P O O T S L P S L S G S U E N O T F O X Q L M I Q S J N L P N I O I O U Y O V O U J P H O M N Q L N U H J P R N V P I S S O Q U W U O I T K T Y U I I O O O H J D H R V Q Y [ R T N Z K"^ R O#  O T W Q N J Q M H E M Q N W E O [ G O R R E S Y T K K Q T I V U G I L J S U W E V N Q \ @ H L M T N M P V N P R L P G O P X G Q T U T N L E L L W O L M N V L N D M U X J N G R J H S G U J(C L R T N G S(} S S O W M P L P U M L R T W E V F Y Q P T W M V D T ] V H L U J F G I H U K E Q S J O R O M R P T K G U L U S U P S M S K K T O O P E S S W N Q \ X M R S W T N X P U G Q F T H O X P X I J V X Q W R L J P V G I P V Y Q V Q R I G M Q Q G N J M Q R V"J K T X S T N I S O P P M Q N M L O Q G P K N S J R Q M R T L U S V O P O L T Q O O N O G R O V M M N K L E M J O V P L S H J E M H O S M P P J V V K C N S S C K R R L O M H F J N U U P O T J O M S L M Q W L O V G O T Q N Q I H S P J U O > Y L P O S L P U L G K C T J M V I T R N V S P I Q X G T S W J M R W M I L [ Q G Q K U O W V K N T R K"M J Y I P J S M N L N R L Q [ J P M M F I M L M W O P R K M P L R S Q R P N A S V O N N K O T I H E V Q N P O T P R O P Z N,^ P J O O R H S Q R L S R C S T U U Q N I G O Q K P S Y S W P S Y S J J P F I M J U P M Q N W,~ L ^ K K S U E Q H O U J G K M J P D [ Q C Q Y Q N$' J O P I J N J"{ T F G I G S T K K L X J N V I W G V$% I R Q G G S G L T W L [ M N T L P S M T Q R Q S D S M X H N P I U L J M L R O W O S P S O Q K K V K P F N I E O M L N M N N V H M G M K T H N > N L P R S L U Q S H Q Q N J W H R Q Q N N L J K O S P U,i F V M M U S Q G R Q O S O R O M K K O K H N M Y P W O M M W F X T T V K P R S R S D P S T I Q @ N S J Q O N T I K Q T P O S Q N L Q M R M Q C H O T Q L N R Q S M K R N J I T F K S T V O N I L&~ S,Y K O N Q O N T R S G L N Q R N H R I R L(W M S N S P I M W P R M M U L I Z L N W L T N L M J N H M J V,A H P M M N S N I R K K H M F N S G U K ? N"P R Q N T M R P X O E N O N T H K W N Q P N R H P H P S S P K O S Q U \ S T S N M X J M M R T M O L R P R M P P H M Q E P U B O Q T T Y U M W T O P J K G X P M W D R K K N O L U O R N N O M U N O T I R K L C J Z F N P K Y N G O G ^ O Q W S K M O Z K T I P M L K H N L&6 J B U Y N K Q S P I K M Q G U ^ P P X K I R K I P L V Q P O N K O P S J L O J Q Q E E S X L P R J U O U Q L P P N#  P M L Q R Q O M K"6 R G P M M J @ L Y H O P W N P N R O O H N R J H Z W Q L P Q J R I I S K Q P U T J S M J Q H F I N I P N J I L Q S R H I M U I L T M K Q N Q N H N U L P N K P M G P N E F K P K L N N M M G S T T M M M Q L P P L U P O R N T V K U V T O Q J > C H"& K T T Q H J J P O T H O U L W C N O S P G V P O O T S R O N S D O T K Y M K L K R R J S R A P N O P Q P N P P J G T L R \ L N M D M S P N Q M R S J L Q U M O N R M O L H Q P R O K O ] N S K O P O O O P O R O R N \ O L L Q S Q L D ] Z Q H U,y M$| M M M J Q L R O F S L R M S K K O D S P X M N Q K K M F O P U J K H H I M R U Q J T M K M L"J D C O N N R K S S T'~ S R M Z K O S J M I R L P M I T N O L N P L S M T K Q O W U Q P R R O Q I S L I [ V O G R I R I I R N M U J Q H U P O H#Z#L P U P G T S Q K R O M L I Q P O"Q O R O R S U A L G L D R [ G M R P U I R K V K R S M M M R W P M J W Q J M T N Q Q T N O Q P R K K F P H O O V V R M P N Q R H N Q O W S D R#~ H L M G U N O O U N N R R I N$Y O P K R K S O Q O V P Z M G D P O Q T S M M R W N Q O N Q P M F R N N N R P X J J O G Q K _ P J N J P N W S E E T Z S N P T F Q K N I T S T M Q V K T U L G S M G G F J S W I V U J M T G T N P U L U S L [ S @ X M X O H W T U L R L K S P S S T V N R V V S M U ] D T P H P O E G O J,9 L N I L U T R N Q J K O R L Q J Y U X Q H H N L L L P J T U K N R Q B N P U U P Q K N R X R W P K U N M H J J J J O N O W V K T N M Q J R J E S G N M Q N U Q T I O K P N P H Q U S I Y V Q S V P H Q I P T O N O S K W N N R S M I K K R S P T J S S Q S H P R R G G Q S O N J O U L Q R J Q K W R N F L R N S T I T Q J S N O O J E L I Q H G X O Y M G P J U Q Q P N B L T C X Q K I O K M N J I O G J V S U P V S R G L N J I S W N H R N Q O V S S O G O N J J I I R P J Q N M R N W L R"X R T O L P I E N R L Z O J M L S L I O Q O K G K L O L H S T [ T K U O B P Y N L P&b K P L K O V I U R M L P U P G N K [ L S S P O M Z#} O P P P M Q L F P V I S R K R T Y E Q E J U R M K M U M Q S O R S P G U H J X U T X K H N L V M S$l R L O K O O V R M I M T V N O V P O O @ R T L R M X$  O O I N P X L L M Q I J M P N S X I M H P R U J Q O M X P S L S G N N L O U Q R#g M I J N S T P R T Q O V O J Q P K L M E B Q L P N P K P Y Q S P T O U R H L E O T G L O U O G S K S N T T K O U O V H M U N O O E S O M U O M N R L V I H N Q H F O,> Q P S V U T T N J W \ S H A H R Y P M P J T R L F V P X N M L H U R L O T P U Y R K P L W T L I W Q K R S T P V J,x X K S R O#T H B Q T V P U P Q N X T U N M V S J O K N U(  G N O G P M V M L I S Q N M M N N P U T J O N S R U O M S A T T N X N K T P W K B W O M V O Q R Q P P U K G O W O O X R W b X H M N K H Q N S Q Q R T T Q K O O M S Q S W K U N J P I P P S Q L P G J J U N Q L G J S L Q O P J M P Q C O O L L P P K R R L N G I D R F U S T Q H M \ Q K T H O P G T F T Q X S T E M J N K E P L Q N C K S L P R S H X S R H M T T K T V G&~ G M W T K R L M P U H O W I N R N O Q T H R J T Y P E O F N K Y Q X Z O J H P I P N O H I P R O V W U R R L R B V P E U U P P F M L Q J P O+~ N$M O Q T S W I P L P Q U K J P E,W L P J I Y N D Q S L T K T O Q R S Q H X P N O L L M L J Q N M O V F N S T X R C Q W N S N S O T K I L P P I X K K N L O P K Q Q W P K V S M Q S U I U K F U E M N J M M J K U M W M O N Q H G S K G N \ Q M Q M G C U V U L K G J I K L T A K P O N R V R J P V T N N P K K T P$z V Q L Q Q N L R \ P H W T S J J T D L R T P Q R M O U K L V P W N U S Q V L L F P J R R O K U O$$ N O V S U S O I R Q X Q C P L K F L V N K N R P H E N Q&^ X M O H T L N T S W I I K J J J D E P O W L O V G E U M J S S K J X H R T O Q L \ M Q K X O F O H J N L O Q O R O L K M K N X M O ] P N X I Q L T R R K Q S T K P"Z H Q T N S J L K T G O M M J K J T V N R S O I Q I O D O V M S N J V K I J S R C V M T R Q S R U X Q K T M O K N K L N P M L R H X R C K L N P I O W C [ O R H N N S M R E S Y M F O L M S M S L(3 ^ K L V O P K S M N P N L H M P M P T S X T P R P W J U J W N Y Z K N K P R L V X W L Q L L F N R X B P O O L R T P R G [ Z K Q Z J D K Q I Q Z M L H Q L Q E M N N M Q H L P N N P T Q L H V U D N K K M J M X L Q Q P O S J K Q M V V P I I S M L N O K Q L O V U N Q U O A [ T P P R h t ~ ~ ~ t ` Q N Q O R O M R Q ^ R V W X V I Q P L A T N L W S [ J M Q N L P M M G Q P P G T S#. P U W Q L N R S V M I F T R E T J Z K R P Q ? I J I K L R N Z W ] R K M K H P Q L K X H I N N Q O L#^ M E J Q O T S S F V N J L R R J K T G L G K R J L L K S N G U R L H N R U L P H J H L K N R Q P M T H K H G T P O O U J V F L J O O R L P J J P Q P N O P L I Q N L N P S J L M Q Q R S ~! "'"~" !  ~ P @ O Q P I R S J O R T K P S K U L N O I R"U T V J M X P Q O X U J I M I O O T I O Q R T K S T#x K L H J G K L R Q Y N L K M P Q O O S M [ X { ~ ~ ~ q Z S L M N L L M Q P I I S Q U R R I J H M P M N P L Q R K R D R L W Q Q F Q Q V S R M I U R S J P S R O Q G K N J V R V T H V N Y O E O O N K L R R E Q L O J Q O M T H M R F H U J N Q R P N N Q O S E P L A S M R R O q!?#c' ) 'G#?!  j Z U K L S M I O I I T G G U K L Z K F S C P K Q Q Y V O W J P H S Q M H N T K O F O V Q R N(6 J(- P U S I L K [ H R N J P R O S J Q N I _ ~! " "Y" !$ ~ W \ S I Q F V N N M W O M R O P V X M M Q J R P T P J E R K N R R N ? L I L K Q O O O W N M L R O P J U J K T V L J W J I L(  M N X N Q R P Y N S V O R N P W X K O J O G K S P P W L N S \ R I P H U T J C P O I W [ ~" &~.~2~.~''"  ~ ] U M K L N S K H Q R L [ E K J N H T L O P U I K S K L Z S R V L O G S U X G Q K M X T M I I,l L R N M H Q J N P L O S P \ S Q N R S W k! #L&U(~&o# !( f U J Q P K X S P J N R O N L R N E D R J S L M U W L Q N U S K T X R X Z S Q Y F M P J V V U K N K N T N K K V R R O U J O T O V N P D H S U V j ~ ~ ~ r P J W H K I K X L F M#> T U U Q P Q N H V K O K P T I W W X ~"~(~2~8<3 (~"~ ~ _ W R T J P S O J J T R N P M U R F Q W Q L U Q R O T T L J R N K T S O#~ V X T K O P N K T O S X S O U N I N Z R J S I C V M C J K Q a ~" &e.)2/.5&~"  ~ U L T Q M M L N T P J J S L G T V O T L L H T N I Q J Q O U M N Y o ~ ~ ~ k R Q L O W O P L K R N K R V P G M G P T V Q G T N K P T Q J P W t! !~" !~!  x N S L P S X W K C W L S S O Q N I Q I T Q V N I T P B X U ~" ' / 2~/ ' "  ~ W S S I J N K H K V R Q T L L K L R N W R M L R V U H Q H O M M N Q K M F N M S#s B G N F O J O Q Q I T T S S M Q O O V H K U Y O U R [ ~"~(f2[8 27(~"{ ~ Y M U M T K H S S N L L G T E S J P J J G R R U J S L T Q O N U ~! !~"J!~!  } i J G N I E N P N Y L K U N X K L M Q J L I R L I [ Q K [ I n! "~% &~%]"~!  h F K O X R Q O L M I R L Q X L R O Q V Q S I L N K O K R h! #e' ) &~#j!E v M U S K W P _ U M G Q P O O Y Q U J D O,x @ K J S U M Q K R T N$i R Q T K O N S X W L I P N P \ O Q P J L R N J Q K U N H L Z R U @ X W ~"7&~. 2 .Q&w"  ~ R S O Q S P M N P W N P M H R M U P R O,8 W L P P P L S U O O f! "~&J'~%~"~!  e [ J Q P P O G D R P R D I K X K N U$8 T N S M U M J T J X ~!~%\*~.~+Q%6!~ ~ U L M T W L G J O M R P O Q O L M S = K D K N R T E K V R ~!1"8"~" !( ~ V J W B M O S N R M O Q I W Y Q T R H O O V(l#B P K M K"K N U J Q M R N N M P Q W O L S L R K O M B U T T [ ? S L P G K J U N R L Q I K O r!0#3&h(O&~#f!  t V I M F K Y N K G"K V O I W S P R I N V I P J J J N R L Q P \ ~" %~,i0~,i%~"  ~ S S R M P Q H M O N D M R P P I U U K Z J U H U K I L N S ~" ' .+2 .~&~"  ~ \ R O P L K S R R V L O M Q N K O P T(Z V M L N R N N L M ` g ~ ~ ~ k ` X U P O [ P R O K M Z O Y P C D O I O T P X K Q L L U N L L J O N J L O J N T Y H N Q H N L F I Q R Z K F Y Q O T Q I G S @ N I Q M W L Q T ~!)" "{"$!  ~ X K K M U N J I D#+ S Q U O G S D K G S Q S P K I N M J P P K V ~"L'~064~0~'~"A ~ W L O O R Q S P J E W P D T N,~ E L P L L S L N I K S P N ~!~%Y+ .e+/%U!~ q O T R N N R S V N U P P M O I K [ N S J T G X M R P O O N T N Q a O U Y S J N K N V G Q O O R Z U T M"Q T N M R O V Q R L P J U N M D R J L K L W D P P L X N H M H Q J J K P V J [ T O T F K K G Q Z M L M J P K L U v ~ ~ ~ m T N T L R U O Q W V I U Q P J S Q W I U N J R Q W J K L L L V T Z ~" & ,~0U,~&-!~ ~ W W L N M M N J V O K L P P J O N N P V N S O U R @ V R S \! "~%+&~%*"~!  m T S S U U I N Q U O Q M L K Q I Y M Q M Q T O M Q N K X S B P J K S P S U O U R Q Q K H R J N O M R P O P O S N L P G N J P L J U L Q T [ Q L K V N L M Q L K L M W O T&Q#F M W H M I O R J W N N T R V M Z T N Q R J B S Z X P L H L Y K E R P U M K P X X Q O F N N L R M J L V K U _ T M O S N i! "~& '~%~# !  j J U N M D H U I K X E V I(~ L M G L Q R R S G I S V P O P W w! !~" !~!  { _ T P T M P I Q L P K U W,  N [ J J Z&f \ R Y N L T N I T I J K T L S T T H V T E L T F I W P M G O K L I L T Q W K L M O M P S M P O L U O N Q O N Q U T K T I I M P X X I I N#B M W W R L N P K R O L K G S O I M N L W Q R I K M F Q N O M K U Q G O B J T Q V M O M M T Q R J H S Q R N P I L M R ~! " "<" !  ~ N Q J P N P Q M Y K D J K M L N D Z K Q O R N P O P I H S F R W n ~ ~ k v _ T N P T K M M U X B S S Q M O M N O X O R V Q H M R R P K M S R Z V X I Y R K L K U Q S Q I L N R Q W S O I L U R M V I R S Q W L R V R V G N O"^ T P X S T W T O H Q K R W H T S U R S O S K J I P R ^ W J M M T C M \ M O S S Q J H J K S K K Z K Q P N O \ K Z R S O M P K G N H O I K H O U U K O R g z ~ ~ { U K M L P R N K R Q O Q F Q K J O F O T U M T Q J P R Q T Q W P X W c X X P S O K O L P Q L U T N L N I P P V Q O H M N O G S N O O M Z O S L Q K V P M J [ U L T R O V \ N S G K T Q P J K H T#" N O M V V V M L O K O U Q R L W S L O ] W \ W H O N I K Q G K U O Q T Q Q P R#o P Q P G I O J L G P B Q N K L S L K V R I J M U [ P K J W L N X F P N N R I M P Y M J M I N S O O V O X ^ V N S W Q \ Q P T P P I O G Q T S M L O W M U S P U Q V P Y K K C T R N P Q I T E Z J M J R Z S R P T R S F Q Q R J K I M Q P T K J L J K P R J H S L S I J F O K O J L J U H U L S O E J Q S N Q K N W T H G L C P H H U Q O P I O S G R K V G K B K W P T P Q J N I U Q Q T Q L K Y P M N S R I D J O T N V Z O M W P Q M Q T E T Q I P W L P L R J R [ P Q I K H Q O G P H S M K Q K M Y P G L S T K K M Y O S U O U F P J X I Q G M Z D R G K N M R Y H J T X O Y X L E K U L L Q L K N G M I V L Q J E R Q V Q L O G M Z K S T L I V Q G P B Q S E Q K O W L X U Z N L M Q S N M Q P L N J K K Y M Q N S K M O K P O U L Z G L F O I G Q K O W F V T U V L O S K M,  K T U Q T T L P V O F O N N O N L R M J K N S M R L U T K I M O B C K I P L K N L V M R R O I R K K P S N O N S P R W I M Y Z J Q M K R J G G G R O V L M M S F O T M O V M U L P Q O W G K N O L X P L U W P R N O [ S P"~ R L N V K T H N N P P K K V K P X N I K K N N L M L R ? I J Q"G Q O L#J P R R R V H N \ U L N P L L K M L L K K K Q O O N R N R Q L U W K R S Q K N M U I M P I O L T K L U S S [ R Q G S S T G X E S Q P I H J P O O U L P O H M E K I I K [ S P I M D L M P R S Q W K T O V Q K K U R O O M N L U R K L K V \ H Q V K P F I L T @ U [ K \ L L Q U G P C N O O S O R O X W T F O R R R M P X K M K U K J V W O M J N J K E P K M T O Q Q N S U J O E M M U Y U P J R L R J N Q N M H G Q V P N M S V P J Q U O R Q M G M O M J L K P N [ N O S P R J O U N N H N T I J R H(~ P M O N C U M X O U Q Q Q M P K F N R S K Y K M U R Y I V R P M N K O L O O R M U K G J O O P I O L Q I K P N G P H V K O P O M P W L N S U N M S W V L G R M N T R M O O I K R L S V G N W \ L Q N [ O O L V P D K S M O Q O M Q K J F \ U K K L G R F S G W P Q P P H U O Q O K O M O K S O Q R O Q O X P F I P Q Q S J P O L M T N N G N S P T M M O Q P Q Q I N P C M V M T J X S I G Q C G N K H J Q P S \ I Q O D X U M U V L T N O O P S H M S S O J P L Q R E R G J Q S L M Z E T J W N J L R T N Y Q E S Y G V U O P H T L M X R J L V J J P P H O Q K O M R Q L F J O X V L K R O X T G N L W V W S U T M P Q L Y H I W P N V S$? O T V J P J V N R S G N R N I N S [ O S#G O U Q T M N K T P S P N M Q ] V U J U Q I I P,w R U K M M J Q P W Y V M Q K Q G Q N O T Q S L P N L H Q E N P T L P K K S S J O P M T V T P P K J N H N P N O V I Q J R X R N S N G Q J T O O T T R V V M F H M L I H T G T O S Z R N L Z S R T Z N Y L N E G P Q O R a W M T T P P L K N Q V W P R R I P E T W P W N Q Q M J S Q I V N T G Q \ T Q V M K R J F H O O R N M W&M O R O P U Y O I T I L Q X N J N S Q L I R L K#W O K J I R Q L N N U(! R O R Q I L B J Q T S X H O V F V O S Y T O W R K Z M N L G N O I L K X O K R L Q W S M O U W O O O L Q I L M O R S&  N W O S N P Q L O R,r Q R P F Q L S J R K N G [ N J N O L N Q M K I O K K N T S I M S Y N W K F Q Q D K V [ H V O T U Y L O X H L M M M U P L P E L P P P T T O Q Q M T G U Y N P R K S N E U U H J O N H V I L U P R C O N J O O O M T P Y J I L B H R T Y O L R H F P J T N L T J J W O H U G N J P V#O H L U Q S R P Q N W I P R T S P M Q O N Y N O W O J P H Q U T O F D J S R L [ C X O I P P T R I M H N J O [ Q L G N M K J Q O P T N I L O Z H Q J I S T M P L Q N J O Q D I T K T N K I L I H N L R I M N N N K M F Q K F L O I S S J S O [ V P N N T P T J S N J N H J I O Q W N S N O P T S S X I Q N R ] V U R H S Q L Q P U Q N M T O M N O X$J X L K O M R S P W K K \ R X O P O O J N N O Q U N O R J J U R V M S M P J N K A L F Q J O T M X O J L U O T F M N U N J H L P J I Q R D M P I U W U Q K K X K J U D M I Q I W L M O R L V V Q M U Q K L R I I P O L S M M O M I M L P O N O Q S S Q R O W R N C W H P W N G S W P H M K L P N O M Q R H O J J L R G T S N$= P I J O M E M J E S L N J P L I G O Q I Q K H K Q J O R N N V I V M O S N L K K P P Y N N P L U R Q O P M T Z L K K F L W X O M N O U N S K G L R ] L T M W Q L Q M P P M M D R N M Q T T J V S K K J R M R O K Y M T Q M S O N U K H J F P T T M K Q N N V Q P S M R W B I P W K R M I G G L Q O S Q N R M E K I P V L S H W U N"L P W R Z G Q R R N E Q N J S L O N S Q R S H J H F V N R R O P T O I N S P J W Q O N K P L L N Y J N S L N R C M N R O R W Y \ O O W Q V J N R O J I(R O L T Y K P R N W N R N L P O T F L P N [ J K L V I P O L E J O P T X S I M Q G L J V K N J \ M O H M M O V S M K I N X [ W N L Q T T V Q T I P L T I O T E J O K O U M P S Q J O N T M Q K M T K K X U E Q J Q Q M R K S R N U ^ J O L K H M W L&q L M Q X S O H K L H T Q O Z N M K Q Q M Q#8 Y V Y K N M C N Y O G M V L W D Q N T L P P K O R P N L Q I T H K V P K K M Q I(U S H Z R R N U D Z O K F E V P M D L L M [ J S K L P O R N L X O V D R R M L N H P Q T O J T V Z Q N O P L Y J P N N I T S W Y X R J W N R N G V U S F L H H L P ] S R Q N J U U R W Y W N T N O @ T N R X L K P S#A N P V O L X J T D O M#~ N R O U [ U U R Q S K B S P U L G U P J P U L T V X O L F P K(  N Q Q J O S R S O F T N P I S Q L ] C I N X M T S Q V O R M N L U P M P Q K M I P O L Q F O X M J R H M L O T E R O K F Q K T M Y O U K T L M Q O S K L M V P K P M N U M S S Q#Z L Q J P U Q O P N P N O Q U M K R L P O K Q U R T G H E M U P"^ P N O F P S S S N N Z N Q M X S U O N O S M G V R R P K O P P N V K N U R I P Q$u Q P M O N N J V L O L S M M M U X R Q F S V Z H L M N N U J O U O R R E H S U O N I Q U T R U J S S R Q J F O B M O O W R L P O O O N R H P N K R V U _ K I Q R K K K R J R Y Y S O O L V M O I N G Q D I Q M I R Q K"P E"5 S S L Q J M K K I O H H W H K Q X S R V P V J J P N K T N P H Q H M P M L S V K M Q S K P R >,E#V K M H P S R J M K O J S#@ M Y O T S F K M U M M K O S Q H J K T K M I R N O M Q O S$R I K Q E R L L H N M H M P M C L E M E Y R I R Q V S V K Y T H K H S T K M M O M K W X U C I R A Q W J U I M P R Q K O U V M P L G N M Q M P U O N G K Q M V R(= J Q R O N$! T S J R O R O I N G N O E K E P M N K Y T Q L K P K Z M G Q N N M C L ? J Q T O Q Q E S L S D M I R > M P N## L R O N N N K T L Q I Q F R O V S O J S P X I V U Q Q R Q J M Q R L&o I N X N F Q O P O T S J Z R R I E R H B J Z P O M M O T R J J G Q K V R I U S L P F U F R L K S O P L J K P"/ S Q K O W S V J Q V S M G X N K S N K T S H G Q S O K K O L X R Q L Q R T Q O J&3 N R U H O Z N P L E H S T K R S M M I Y T I P R O W R S T N P W N G F S X O#d O S T K O P W S K N P O X L Y S O O P N K O N N P N P Q T F I E S H T S E E S R H T S O I"@ [ P M [ K M [ R S M J L W Q O U R Q M S R M"e O P"M N T K F L N S K U G M H V R R [ S G U L Q O Q H I H S T M H H I O Q N Q K J T G L Q I M T W P L N L S E O O V K Q X I V P K M U F Z#[ L G O D M M S H M K P S K J I K W Q M P T J \ N M N S U M P J H Q Q P N L R U T W K P U H P&b M J P J J W V T Q G W S Q O O N W M N M D N S N N M R T S H N K O O U U J Q T#] U I O N&J E T V R M R N N M H K Q R P I Y \ Z H E T \ N J O I W P J J M N L K [ R P P T O Q M M P M I K Q U N C D R W C O N M P Q X N U J Z N L P N I F I R P W I M O S J S N S X R O Q U U L Z H F L P M L P Q M G G V S D Q N S J E P J Q S P Q Q Y V L P Q L N K O L V P P \ Q G H Z T"D U K P I L P O T H N P M J V R R#f S N O N P O Q Q P H Q S N P L K J J N M I K G#R"P Q J G R [ E B P U [ P H J L G P U L Q K O K I L T S U D R P S O T H V R J L N ] R Q L S U W P M N V T Q P L Q R P X F E R K J W U M M O"@ R O J Q N H Q H I N Q O V#' R J W X M M M Q T U S J T M K M I U P O N P K R N M C R I K U G Y Y J O M S K @ S ^ O J M I N K K T S R R O R Y K R P R L I O K S Q X P K H N F Q S D R H L Q W T N O Q N P M L M E(I Q T I K M O P H I N F T M V O K R M O V T O J X P S S#  K M M Q N M J O L L K T V P,; I N J V E P N S M J K V R K T"a X H M P T N R&  Q L T S N S M L L G M Q Q T N Q Q G P L M S J O T O G J D S P T U Q R O T Q R E L O T N O E R V Q L M N K O I K R T T T I O H N P J M V C T U N W Q U M K Q N U T R J M Q L P S N U K G N Y L R M O R L S P I O M M I O M X N V H I K G J M Q J U L"k R Y Q M E O T K Q T M K Q U U R Y T F P N P J J T T T S E H V N O X S O P Q Q P N L H Q M O J M L T N J R T O#q S L I V Q T D N N K(; W M I M N G O ^ I V L X V T K J P L Z R R M N O M V T P O O R P U S I N Q S N K W M M X M M K Z M K#o P Q P O O Q#n M$d H ^ U G#V O N N P K O X O M O L P O P"+ V X S F X S I T L W T Z K F Z S K I Z O U S M V M R Q N N Q J L I O O R H Q Q J V E P K M Q D I J M I L Z G O U R"9 I G O > Q O V T L S P I F J X O I M Q F N S L$g R S O M V Q T Q D N I P O K X K K N U Q U V G O R K S P [ T P H K H V S G E N S L O H E M P T P L V N F"d N Q N P Y O Q T S C S I M S K [ O P H U J O Q I S S F P U O O N D I O V L P K Q G K T P K T U P U H P U H Q U G W V G L O Y R Q#g N B O R M M J P W N O J Q L P T U O N K,i K M M L N K R G T H$# R P G L J Q R J J M N M N W U M E J P T T W U Q T M E S T L#$ Q T F I L R P M M S H N J U A O L M U Y M M O P J W M S H L Y J Q L L I Q K K I R S D N Y V I P [ Q M O J K ] O U P G J P N R N M P V N I X Q Q Q L M N X S T P S P N O X J I Y S O R ` M I N K N P P M,g"? M X ] J I G R Q _ T U J K U V O L N O M L M M N L Q N N N R S D#P O J E C W O M P Q C Z J Q U O Q P O G K E N T U,  L T P F V P G K H R O Q J K P U X T J O S J P S H K C O I R J S K T K S P H U X V D U O F J R P R Y T M&, V H T Q L G K L U W L W Q S J K M M P P H D I N J M T R R,8 L O T M"] S N N N O O R O V M M Q O N I J L M N Z W T J H M R R G J O K P O O Z S F M O S M J Z R F&- M P R O L O M S Q S Q O U L H K M M O T U Q S N L P S O I O K E V K N M B P L L M Q O M V J P I S P H N M U R#S Q S F R R M R B S @ ^ F S S F N G J P Q P V O M T R O U O O S N H Q J R U H M W O W R O Q Q G F G I K V K H K P K T R Q N Y O M N K O N C F O L U I W R N T Q Q W R Y M T B Q V R T J W J S P N N H U O R P R W I K R M P F K O K T J L V K P T I R O O Q V S H S O J O O R R J U G O R L#R P I L M U R O L U K U O K O O L M R M G T R M K O G W P G T V L S P F Q Q W K R T N Q V V M P G O S O Q U N O T [ Q L Y N Q M O J V F L M Q H$~ S T M V K Q U M V P S L P Z P T T M T J T Q J K W P Z T \ M T N J U I Y I Q U M L L K M Q L O Q S L N P L N N H"8 Q L S K G L S N N H N I V L F K K R M W V I H N X I V K M L S K I L T Q R Q Y V D Q S H L N N M I E H R H S L W P Q N M U W Q N G N Q H N K S [ S Q#] U M T K V K P Q M Q N R O I L K G T V G X J N O ^ U R S T P R M T M L E Q @ I J W P T R L Y R O Y F J T R P Q U N R I V O L P P L N Q N P M M M G R L Q V N R P J P L Q N K O N F I H J L$i L O O G M K P G S T T K R S K W M L U U G S N R P S M K L W"9 N O Q K O O G X$j O P V V O(~ G P R F N S P X O V U K I R X Q P Q T J U Y K Y P S L P T Q R T O O J N L T F L J L N L F R Q P T P K N T X U K S&r K U L L @ R P W Q X O Q X Q F V R D S V ] W H O J M K F(: T L T H R L N I#H P Y W S Q Q#  Q#J Q U Q O G P R ` O M"~ E P K R I M O R Q P X [ H N N T D S I Q L M X N L J Q G N E M H O F L H S Q R J V Q L J$3 M L R S J N P M T N D W J O Q K L L L P E F N P P Q M Q P U M Y F O L L R Q P Q R N I F O N P H L S S M P S Q N V V N K U P Y R M O N R Y N R S L L O C H M W N G T R O M O J L I H Q N W Q M P C N I M M S P U S R J P V W R S O X E F \ J T K R K K M S J Q M O T M Q M M J P R P M @ M T O L K Q R @ R R H J Q K I N W S J N L Q W U N K C O @ P R K J A M N M L W W I Q S V R S W Q _ N Z N R O J M O O Q G J H J V R O U R R G X J M R M D U K [ O W N R I S Q C I O N V(C L H Q K S O P L Q P P O S P L U N Q T L P Q O J T O N S V N N P U K"D T S L N O O J N R N J L L Y E I R O O K P Q W Q J T G N G O D L P M S T H U P N J P P S P T G R J X B N R R S M I T I O N J M R O M N R G J Y P K D P L I L V P V W [ O S M O P P V E X I N Q T N T U G K Q K I L O O Q X J M S E C G M P T I T F N H T E P O R P S R G L S W G J P G J W Q K O S M L P M S S Q T O H P M E N U S O M P L R J J R I V W S(~ Q M N V S Q M E T S J X K I H F D I N N U K R Q S I I L U H T N P G R O L O L I Q O R S Q(~ L I K S L Q Q S P"" E M R K O O H S U P S K Q S G R N O H U J U H R I N L T I O R I N P V K D S F P P L P O R U O S Q M N R U O K N U M R Q M R R K O O M Q G G M M Q G L J T P R$p U P \ R Q M M K A J V N T K R Q S J J S$  I N M S Q V J P P T Q L V R X R R F Q O Y V O J O G O N Q S R K Q P H Q S O L P R M K T Q F K Q S M L T W O U T K J Q L P T S N S V J M L V M R P D Y N L U Z P Q O L R K I O J K I G L T M I S F S O P I F"r K K T Y L M N Q T F M O O P M R O T G O S$i W O R P N L Q K U O N O Q S M Q R D M Q P P M L W Q S G P M X O T J F Q S I E L&h P M V L N U N J I V K U W T P T K O G I \ F M Y K U M L \ L R S J V L T N O N M M V X U M R T G R N P L I F M G O E V L R H U P Q N U&A F R V(  X H H Q O S J V C K R W N(  Q W M P S L M L(D G S K G N K M E O N R M U Q P N N R L Q J O L P L R H S P R Q M W I Q L K N Z B R K O _ O"K O N N M O K K O N M O O J L U T H R U T ] N U I S N F L C T P V X E L P T H R L O P K T Q Y X L G Z O P P J Q U M K Q S H L O T J O P T R K U U S S J T O V O P M L R K N N L X P O J K S H U Q Q R V G W K U M K \ S F Q S G Q V G L J K N$G K N&D N P S M K C M R T K O H J N O R&m R S N T P U J X M T M M O R L Q K N K L Z O U I P S M T L N O V Q V P,& Y Q M(J N O N V"m O W T L S N V N S N M M U R J Q J ^ T L T K G Q N M U O U Q P H I F M X R M T ] P J L J H M R O S R P S J R T S P P U K V [ I N N I Q V A P P V T J S N H T O Q O N O M F M K S P I M U O X W Q S#d L N X R V O L N M W H Q P M P G W D K P O H R K E W U U$D T R N W G G I X M Q O P R P S X J S O S R H J Q Q Q K R W Q X Q W A P T T J I P L J C O O M T O R Q S U T I V S T N U M S J Y E H O I L,W O T M M U V M S G K P M F J U O R J Q S X W V L G N N [ L E(N S"? B T O X K J S T G S U F T J O S&< N S Q L P P L N J L I P Y L Z T L S N O O H#~ O R L E C Z N#M D T M P Q J O J K W I S @ M S J L \ W I U H G T M J O M L T R P R N H N O Q Q$R S M M R U S M S F K O P L L"N M I S U R G R S ^ R R T P K R Z S O R O S S R N N M L J Q N O K Y K K P N V M R M,~ I X T O R U P J Q E M N G K L U K P T K P I J I J Q,' N J Y N R K O F O M J Q Q K W D(5 H W I H M K O K G(d R L S O T F J R W(Y W S V T N I M O K N E Q T N P G N L I U U O P B K L Q O G W K V M N I K S I L J I W N L O M O H N O O N H K R R N Q Q U G F O M X O V O Q O O P U P I O X E O X E N R H O J K I P R U O N L M J O O O R M M N M A M S P [ M N P R H K U P H N Q O N O J \ J K Q I S P P J K R K T R N P I R S E S N M K M L P V W V F P U S P N Q Q S O V K M M Q P M R R L G L N S H D P O N R K T M U Q Z K F N G M N L O Y R T V H Q J J O M L M R J G X O L T J V K K O P U M U Q U ? M Q U H G E L J J S R U E M K R K W O I O S N T P P U O T R S G P T K H D I Z L P P J O K T S \ L J U P O K P O Q N T I K F X J K U R M O Q S K V I S _ R I T O#C I [ M M N L W X M R N T O Q P A P D O N S I Q K K T I K S"I [ I Y P Q T N F K K M H L Q P P X Q W Y F E L F Y R S J O O U S T Z T J W B Q M O [ P P Q G P P O J I S U L N T R M W \ Q K D D I L P T C O U N N X K O T \ P V T P N W O J L M J#E V O Q R S U S E L P U Z I I&c Q M K N M M T W R W R M K O P G R