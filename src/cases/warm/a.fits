SIMPLE  =                    T                                                  BITPIX  =                   16                                                  NAXIS   =                    2                                                  NAXIS1  =                  192                                                  NAXIS2  =                  160                                                  EXPTIME =                   60                                                  DATE-OBS= '2027-01-06T21:00:00'                                                 END                                                                                                                                                                                                                                                                                                                                                                                                                                                                                                                                                                                                                                                                                                                                                                                                                                                                                                                                                                                                                                                                                                                                                                                                                                                                                                                                                                                                                                                                                                                                                                                                                                                                                                                                                                                                                                                                                                                                                                                                                                                                                                                                                                                                                                                                                                                                                                                                              H Q"a S P N [ X P L P E F Q W Q H Q Q P C S J P O Y L J D Q R Q P R O W Q(i Q R M Y L P Q Q J S M"L R M H C O N H P M N W H K Y M K T I J L L M S O O M G,D S R N U O O N R H P I U S Q M N L I P E I Y W O M S D U M Q Q N X,B O O W Q R S R G Q S T O R I Q E S J S N K M P L Q N N K U X S R R O V F L Q M S F W D D T M W M N L Q S G P O P L U P R H N H V O B I P R R U K I M J Q M R T O R V K K L P F N H N N G N M N ^ T R T M K H M R V U J Y Q J K L J S Z L L L K T P I M G L D M H Q Q J P O J W X W O N K L Q N J P,~ E G I M Q J W O U H K O G W O M Q ? I N K M N H R J G T K I D N R#. P N H K H Q N I W N X L R R W Q G P Q M H K F S Q S Q N N Y G I N P Y M H N R W F N U S N U N R V O P Q S Q P I Y M W J J S R N M I T N O P P W N F N S O U M O O Z E P S S N J M Q Q Q F [ M K K Q Y Q J W I N W P O M E < S O O L Q#[ K K M O M M L O G Y P U P R J N K M O S R P R O(  M [ J Q O P X M U M S J R Y L M Q P O O Q N Q O \ S R&r J T H S K K K,U L M V V I O H O O O L V O&9 S R W J S M R O M O O I Q M T M U L F I V N U D F M U O J Y U K V N L N S X M V U K T P M X V N(S G K V N M M Q P M P X O J W S H G ] L P O D L L P H K J S M T M R U P O S M A K I O N M S R K P N Y U K L O O J P X M L N Y L J J E U G N N O K O O X L#G K M P O S I R O L P W U Q O J U S Q J M Y J P J O P K G E V N I H R L F P K J I M P Z P F N M S K L M V Q R S Q P O O O G Q T M R O K I L N N K P U I P R O L H R M S J K N O N O I Q P M P N O G F N#R I K W M S R"m T S J J S K G S Q J R R L L Q N P L H H O K O P P Q O M Q N"& Q K X T ^ N S H J V P L O Q G F S T J R K T O Y Q O K R P T V R C I I T Q O I I L N Q R S O R X Y N S Z S R K O T R P M M P O R X U N ] M X K F L R L S F H C Q Q R H R T R N I P U L N K E O L Q R K S M S L N P M Q N P H Z S R N L V N T S N U I O L N K T#~ O P M T X K P Q P P S S K R G Q N S S J Q P U J K R M P P Q&Z F R T L Y J O V Y X M U Q J T O R K W T P T S Q S P T R K I U [ S M R R M K K K P T P ] N P B V L G L V K K Q O E U N Q U I M O N S T F J T O Q Q K I K J Q P Q T L V I K Q U O M V L Q J P M U K O N D O L R O S L N R F G U Y Q M S N E H T N O O L M X N M,  I O V K P N L K R Y L K Q H M J J I K P N U H J T Y P K J N N Q P P I O \ H V N J N O K J F#A Q N N P R L P H M L N K Q Q Q K P N W Y W E S U U S J M R T N Q N Q C Y P V O S R P N M O T T X I L G I P P U Q N K Q L Q G R R M T R L R J J O S Q P Y P N I S O U O N U M U,8 O M H N K P N P R O J Q H L T F Q E M R Q Q K&f J J E T Y O X O S O W O Y S G R K H Q K G L B Q Q R Y N P Q R Z J N O L R L P U V V W S W M&< L P Q S U L T X K O I G N M Q Y P O L P K G U O J O$  L K T L O R Q I(/ V H M N I K P K U P N Q O V$S M Q N L U N O N K O P P N R U K N N R Q Q K O H U U Q K Q M M V R J L$} N P L R Q#8 S X W T P H O U I R T R N O P T E$7 P L Q H P Y [ D Q O J K M T M Q O S O S M H N O S(X U K V R S H I U O&~ T I I T W U M N O L G M Z M L N Q L N K N N M R H Q O P O L X N U P X F J P V J P M D V M P N R J P S S J T P D N K G N Q S P H S N J S L L M X P T F W [ L Q Q S U A O H S S H K I T W J H L"* K O M Q O O R I R O R I O Q(7 G V Q O J S P K J L U N Z I I P M U O P U N R N M M U P M G L M O L"B T Q S L O F U S Q [ J R M S I L P J A H N R M J T T R R O W T X R M K P I P G T U H T M N R U N#T L S J I J N S R M T R O L X Q L J H M K G \ G O Q H M L G D L G T V O Q D R O O R R H X J R T W J L W,~ H L S V L T W R L Q U F M K S H Q L N R P T L U L L G L L S P V H R L Q M T Q Q S M V F L G L P M K W N S N K I L K Q Z Q P I S Q L V R S N L I K J D M L N K U R P S M O L R W N H O Q K J M W P V N P S Y [ ^ O S J P P U R R E H L Q H M J U K S P U N F K K M F X R K Q P J W R P S N T T M S L K K U K T W P M O O D Q U L L O Q H W K G O V O K P V W N G H Z M M I U L L R V B X S Q L J R G Q L M J U M J O R M L O L W P O R P Q G ^ P N R Q X X X P P O H R N L M M W N L P J O M P P R N P S J H W S J I Q N Z Q O T R H N Y G R N L M P U M(  H Q W T T T K R H P I V J L H Y S O N Z K L M J I R N T N P L M L N O U S J W S Z N P Q M G S L K T K J S P N K K O T R U S W M P T T H L T D L K O P O J J S J H H H P H P Y P U X J P O R Z Q R#j$K M"i O L L M T O D T T S P K H Q U R W O J G L O L C S T P U N L P U K"Y P N&d J R Z O R M Q S K O K L I O O Z M U J P P U$2 C S M R O G N J N F S L O F R J U I L F Y R T M _ W R J#\$d O T Q B V Z R H K O R W L S P J [ L Q P M E I N T N G U K Y B V I Q H S Q T M N N O U Q R R M S T Q H J M S J T Q N N E Y W P$[ ? M S R M V O L S N R Q F L H H ? O O P R T H Y L N L K K [ R O V V R I M O M M I N N L S S K V X N M G T M M Q O O H S U S J R I I P \ T P G Q H R N U Q M P Q N H K H I R I Y H R R W J T N K U P N T N X Y N Q"l J Q S S U R O R Q M N U L N I J L S O R N U N U R S I K R#h Q L R R Q U K K G T M N N T N M P N W R J T O Q M O R Q(Y X T L I R A R Q M K N Q H Z I L U K R K R W O U P P W K R L K K Y B B&b P T L I O R O M K U Q Q I Q Q U I U I P L Q S K P P O Q M P M J Q U N Y V T N F W T > J M J N H R P P H O P R Q Z#D I U O H K P K"8 O U K ? P Z L Q R K Q M M V O I S J M K Q U I S L G T D N T L L S R M P T V G S L L I J H T H N O P R Q W R P O W R S J R W N U O L J Q O S R L P V L E T M Q O L Z M Q U S T R Y L B M K K P H G Z P I J J S Z N O F J N X P L R N Q K N P O R S N R F S T N J M P C O U U O K G M Q J J I R L W P O X T M T L M O L N J S N M R O K K S M(t K O K L M K K M H R V K M R F U O X M S L P P U S I T P W K S N S S W H L#F P W P Q M M"* R P V M U M O R,* N Q G J M U M P S R V R O O L M J P P"! N N R J H L Y S R M E K N K B R F R S M P O M I A N J S P S P N Y(j M O J P M J O N Q T V K K M S R S J E M G S K S S M X F S I O N N L P,~ X O T R P,  [ J E M L L O X Y U F O F P R X P S W P P V L P P N R S I H W J"^ S O P O K V V N M P O L M P N J Q X M M Q J L S R J K Q V M J K L S Q Q N S P J I L M L N P S O P H O L Q S L L N L H Q J X Y Y N I K F Q Q I Q M"7 L I P F H F N N T P T M I Q P Q P N J O O N N T Q P Y H L Q O S L K V L N I O S F Q P R N D N G R K S D T A X P Q I O G O L P O M N O L N Q L N N P O I Y G S S M A L R P R O M M E L N O N,  P P W O L H P Q J R L J L P S I H M I X T V S S Z J J N L P Q L K J ^ N V X J O M O S H(~ A P X E I J I H M O#[ K N,C K O H Q S W O J S J L C M L Q K G L S M P L M M Z N P M T H L I R V V L M J U V L N A K J U O W N R D U P(? N I R Y D J R H S O H O M"e I N P K R J K R U Q P P L S S Q J N X O O T N U E O S L J ] K N U O J R,a E O L R Q K U O G N L L J N O S N P U X V V S O S O E K N R U S J P O P N H U F J T V M H K R G M Q N L J V U G J Y P J Q Q O U Q Y L Q H K N O S F J P R V V H T Q R K [ L M J J Q S P N Q E Q,  U E N F N E P N,< K J U P R P P S O S Q J L Y H D I G X S V M"6 K U N X L K ? H I N Q L I I X R M R J O"q R L U M J T H K O R O Q P W Z T R F M J N R R I"A D K Q N L R N M R G M N F"` L L"X H P O T I T&O O H T W L V R J L R M N [ R R _ L F## N M Q Q U D S R S K M M Q O M ] R M R P S O P P R N N U R M R Q Q N P Q L N N K P X N U Z I M M R N M H P V X N O X A P O V N S L O W M R D R P L Q R K R K O S L T K M N T S F L P ] F Y O \ H P Q P \ W K P L P N K O V K [ S S S T Q N O N N Q Q O I P R J V P I H I S J F J O J Y U L X P X L P N N A M N T N M M H R N Z O R U R L I L Q M J K P M X M P O J \ K R P R P [ O O K L V O K J T T P Q Q S D O L I I I Y G U J K T Q J S S M N V V D N F T N Q K L Q P Q S P U R M&~ T P H J H J U O S I Q `&z S L O P O T T I L T I T K I M C M O J S M N P M O N M K X Q F L Q O P P T S L H G F L O H P K Q N L Q U N I M T J X L Q S Q O P K Q L K Q T T N G H O I H N P O N L N M U V O M K M O M Q P P Q L M S E Z L U R M M T S Q N T N M O T R W L H J Q Z J O S E Q K M E Z H M O L N G J P R S O S P R F _ M S M R T O O W N K Q P V X F T Q N R P Z I I K T G I X M Q O K J V R R N M T R S K M&a M V P,  F W&~ H J J L I P R"$ R V N K S O S T U T Q L L$F K I O X J K P"Y,~ K K Q O F N L P M I N [ U M R E I N K L L N N O R P O R L U M Q L T S,~ J#: K H P G N T P N P O S O R P Q R V X R O M O Q Q I Q N L J H R L T T N M N J U I I N H O R K V R R O L L P H O#V S N L O N Q G D O I Q O L K O S O N Q G J O J P P#1 K K W R F W P I M S P O O J L M U P H K T O M U G S Q J L Z P R N ] P N F I W T J P D P T M U H P P M W N G Q R F ] V P H P N F [ S Q L F S R P L [ G K N K H R L M V R W J P U P P I Q M V P T K M Q N Q M K Q E X U L J M S U G L I O V V N M Q R F L M I H U R V L L Q U T P&\ R U N U U R Q Q S N L K R&: O R P"_ S Q L I U R O P U M L,~ Y X O G Q R O F P R O O U K O U M P R M N O L K R U R G S K Q Q P T R V O F R W V Q O T M T O L L P O M F L V L R P X K F M S G Q S P R Q Z S K O S F M O S M V M W M R T R U Q D K Q X P K R K M P P I K O I R F K O H P O T W S U U I K U O R O \ I U S M K J M M Q V H S H J Q P F I S K L M P X M T M S S P M R R F L S"s K U N N Q L J L S H V M V O O M I R"M N M H C S X W P$s W T I T M L R R R J Q T M W N E H E O V K P Q L V S M T F U N Y O J S G M K O M E G H M J M R Q I P C T C Q V L L M H"Y O S D G S T P H Q E N P H P O W ^ L Q W M I M R M D R I S N M X O V"Y W H Z E J V O J S L R H P O M I U N K Q L S N R H S N J M P J S K O P O M H O O M P S Q M [,  R I R O M U R N L N N M R M H M W T P R P U U P R T K P R N R P L E D N G O M T S P P L K S N P P W N V L P U R T Z [ L V G P Q T D Q P N Q I L P L L G T F R Q U L R P P O Q P L S T S U M M Q O D N U N M G X R K O J ` N K P L N L J M$6 G G V Q W N P Q R J K J P F R I P V Q U L S G O J J,~ S N L W R I M P R E M Q I C N(A R K L N N N K N R Y L I J P W J M Z M N D N Q P M P I R H Q J F N T S N Y P O O H G J V X W S G T G I O Q O J L D L I O R M E R W L U F M O Z O Q N R V O F S I H X M M P T R V J(- U K M J P M O Q U C L R S R N I M J N U Q R U L Q M Q H U G K L T O Q O T S U J N J Q R E S K W X N R J T H O L S R L Q J U D Q U B R Y L U O H M N O K N L E W T I P L Z F J O K X K J R G M K J E I M P P O U M Q S P Q M M M H K Q K L B K J K K J N R"# M R J Q S O G V O J K U Q H M H L U Q&. N Z S H L F O M U P P M I M I M N T M P Q L O J N S G J K L O M L N R P I T U G T M P L V U W S N T H R G I Q O S W P U K T R P U Q ? G K Q K O M K G K K L U E&~ O O Q#5 O Q I I O J J U L L G N R V K L K D Y I L K O S R N K H O Q F O T M S O J O I P S N J J H P Q"@ L J S O U I S M N G Y T K E R L M L G V R U L R M Q O S H U L H L J P J I R P R J R H U H R K K H N V R V S Y Q Q O L P X S I M N P Q O O W M M O U P R N Q"Y X M H Z V N N Q I O W X P X P P M K G M Q O N T O R N V R T Q L(  K T J R S L W F K Q I [ O K R F R F P G T T G O T M M R H O P F K U M M K L M$- L Q K R S N R O Q Q P I I N R X O N N H N R K H S R P G J P L S G O V M R S P R P N L V T N K G H J P F O S I L I L V M Y Q N R S S"B U N O T R H P J I O S L Q H Q Q(  P V V J N P U U K M R U O S M H P [ W P Q P N K P R T P P P K H L G U W Y X R J M M [ U M K U O H Q S K N K J N Q Q Q K$  H V O M W R N N H O P T O N M P M Q H Q H K M V G X O P S L H V N W P G M N R Q K R Q V P K J O S O X H W Q L R O O E Y&E O S F N G H K M P N Q R V J S W R R P L T N Q X P G T T Q V R N L I U K P J N P I I N A U I O J O O Q K Q I E G S O L N L I#W V Q G U S M P R Z G N L W M N O K K N I M V S N S P T U N O U U V H R V R J K N K P O K Q J P M S M I Q P J Q K R D"7 T M M W O J Q N S P N H M V L S U Q P Q R G T R I R N W(o#c M O A E N R Q < Q I S M R M Q E J O Q L I H G K O O I L N S Q N O O S K K I J R U O S O O H O S K V U L \ M \ V J Q V L H E X H N T O S X O C N W O K O V I I W N O N Y O V L R Q V P S"a J R W N Q I M T P R R L L J F H J P I K J N S L I Q N S T 7 G O J L"Z Y V J S Q U I V W J Q M S T O I P N U R P O N Q L R M P O O R Q K N L W R J I H V S O Q M P J U M N R T Q J J O Q I R Q T K R Q K K O J P N G G V P V X G N K N P J L R H L M Q J Q M U O K S L B I N R S I X H Q I R S W T V O P P D N U U S M Z J P O K O L V U K A Y S U R O R K O N K"Z Q P I P Q P F G N M U M P Z Q P L O Q K R W R T P P G M T P T L R E P U L P R S L T V T M U H N P S S J I I L P H O T N H H O K D L S S M L V Q S V K Q U J O O W O O N K K S Z W M L I L S L K E Q M W V K Y R Q K W Q C X R S R&k V H R [ N U P W L O U M M E I M G I S N P L L J T U R R G S K M O M Q R O P P P S(P F P T J N O U Q M T Q I Q O U P N L O J T M U#J R I P F E W L R K L S I K Q J P P O P P T M X O P M U T Q K D F L N O V T O M W K G Q > F ] L U P K Q F J Y K K Q U O O M U(I S R N W T D S S J Q V K S K L T T U O Q M U ] H b S W L B H V V H J S J V Q J O M X H K O V F G P R P N R#Z G M O D H O L P Z I L O R H S N Z G O S P S S K L Q N V O Q L U L R L#4 P N V W N Q R Q L I H P T M V H H W Q N N O L F T L T L J M G J N V O D T O G C K R T S J U L N O V U J L M K R&^ L P M L X O S Q I U Q S F W M V H R Z [ R R R R N N I U R R O W K R G U G O Q M M(+ M X K Q M M Z P Q M H N N H N K"B O I Q T U L N L Q Q L L X W G N N X I V O E I L J P L&j V W O S O H V L L K N M T T G L K [ I O T O J P I Q T M O U M F(` P"W E Q H P M J I S S H J V P F O L N O I&U Q C Q G Q I T G Q I M T L K K Q O A I H P J M G V M O O#+ N R D P V R V Q P G Z#r T Q [ O J L Q N P M O M P P I R I O T S O I U I O I P M S J L R P Q S S U L D F W P P H O J P V X V O S E T M K P U R K O P L S I T W Q I Q F P S P"Y P H R R \ M Q R M I M E O P W C K R G I K K K W K ] L U K O W U K M N O O R M H V E S P I G M J I P J M I T V R Q F K L L I K P W J > H O H L I I Z N N R U M P L L H K S X X M L K T S P V T O N M L N J Q L M N W T R R M M K,f W U N H M N L Q H F S J N K"a I Q M I P F M N P O T L T P M K S Q P F N O S T O S P(X O O R H S U T V V S V J P Q M K I G P P O L P U P V W Q I R H N Q W P c M T M I L I Q K J O N T H L H S N T G O L H S N Q L Q P X G M Y I O W I X W S J O L T Z T T V P I K X P M W P M J T O F P H S M K T M O T M J M S S R Q R O K Q N T V K S J P Q J"N P T K S W Q(~ I N R O B M U K M I K I U R M K K R S I N D J P I G L R K S L B R G"  P N K D I R M R U N H L T I X ^ L Q O R K P N H M Z Q N N O R I Q S O M S R N [#G P N P P O Q U L G P S N L U O Z J O U H U Q G O K G R U I V R K W E O Z N E O U R J K L J G J G U N O L Q U M O P K K J J N Z P U R O I U O P O M U R T N M N Z X O P J I H T O K L S J W O K F S I O Q K P M I O J O P V R N H X K Q S X G T S S T P L P L N X M [ T L Q N K G N L R S R Q P N M V K K J X O Q N K N E P I&! Q V P M Q P O Q O S N N U M S I M U I G L L N P U P O D K R S L E P O M Q P J S H N O T J O Q P P E H S Q M Q B W S Q M Q C P ] J T L T L Y L R N N M O K M N I P O L Y L @ N S R U M D S V V Q Q P S M L W W S M W N J Q T L S G R N U T B J H O W S K Q Q P O V Q G U U J G T L Q N R N K Y \ Q P P Q U Z,d L N S X M J Q G J M Q Y W S O J L K R S M L J L K I K F P F Y H N O N K Z M U O T L P Y R W F S W M P X N J S S Q O M R O Q P N K O#/ Q Q S O U P N Q T W L O T O M O E N L T J Q Q J U S L O G S M Q R P H M Y P#d B J [ O Q R N \ X P#| P U L R O Y N M [ M K P N Q K U R R F H L U K F I Q K N K P R S M N W T S M P I M M Q I L S O P H O P L S O K M O L I S Q F S P S M M#> O O N T U J,r Q H O O Q U N L M G R Q H R W V L F M K$! M M Q M N N P S R G Z P S N K U J P S S S O J P T N L G E P G S H J N N T G E V J P T S T"p M R R U P M N M I S Q S R X S J O L P M P D R Q S L H K O M O J R G O Q S M L G M L O P I L W Q R O R P S E K L J P L R R G O R U N W P K O M G H M P U P R U K L O J P L S R R K R X G T Q R R I S H S P I J V P H K J N H F R T O [ M Q K S L D Q I G I J J I D I N R T ] M M L R L M W K K U K R O T J Z L K W R C V M K P S Q Q T N J O P U H K N G Q N K H L I S P T J R O N H N P R K M Q H K N Z [ R P N P K P N T R L I Q K W R O O R I Q N X P Q O V I L K P Q L [ L I Q X O M N Q N J K P P Z U N O M P Y Q T O G V T m ~ ~ ~ g ] L K G H D B R N Q P O L P R G Q K I G I N U T S V D N P O H L U L V H L Q R M N J M K O M O U D X L P M R L L O Q T M I I W P S G M Q U O G G N N T R U R X Z P P M S O J R N J F P K P Q I S S K F N P L P G H V L S N S S L P V H O Q O R L P L O S I U N Q Q R F M P S K M Q Q V M N O J M R M R O I R U S T L K V S R L T E G R K I P T E O K N O N K Q H Q P X S R S O R F M {! " "<" !  ~ S S O K O V R A T J T E M W S [ I P M M P J M Q K O M Q [ U S P U Y K M M M U G R H N M M Z O K T N L U F P S R G S S N U Y N R K I I O N O E N T U P Q O M O D"] P K O H N H V P$  H U O J T O M J J [ S W C&Q Q L F T V J O N M I R R U R S J I L S L Q K K Q N U T T I G O O E P R P I M M O R O J J O K P P M P P O Q M W I J R K F S U H R"c L S S W D J L L V M N S T L Y ]! # & '~&;# !  q Q @ T L W J R Z G I T P I N S P U Q I U O P T W T N K T Y O T Y ^ I ] Q S M M Y G L V Q X R M N J E X J P P _ L P I O R > N Q P L L R R V U L R O W O Q R F I G W I O L J P S N T I X S L T R P S W Q Q R L M O N M R Q H O U K U X U D T G S T M S F Z R C Y M W N Q Q M L P O [ F V R Q R U M S Q Q P N J L S R N N F Q L N J R M M P S L J I O L P M U S S N U U R P M L T ~!~& ,^0 ,C%~"  ~ W N V I T T J N P M M R M N = P V Q P R J Q ] L I M K [ S q ~ ~ ~ r U P P N S J S S R S Q S P X K L S Q R P U G L R D S N M Q S Q X P L N T P T L O P U L U K O M V S O O Q O S G J P N R K W Q E I T M P J T S T O U R J K Q N M R J M N Q S O N S O K O L M R N J [ R Q Q M T N P F V S D K K F R M Q Q R J V M Z R G N J J I V S S V K F P V M Q O S P Q N O R S Q V O S W ~"~'~0#4~0Q'["Q ~ U P G R S U Q P I G O E S P S L J Q F O O O I T L Y I V u! " " " !  | [ U Y W W P Z H G [ H S Q Y O N L N N H Q S Q O Q U N R G R M Z Q U S J P S R P P M O M Q L Q N R S P J U P W P Q V W T J P M W W V R W R H M Q S F R I K N Q I I J X ^ M K M R S O R O P R U V W T O L L O N M L S H O E X U M L O Q J O J T K Q I O K U W O T M H M#` [ O P P M N O ]#s N L P H I T V ~" %~,~0 ,S%~"  ~ U T Q L M J Y L S M G J T T S(~ O Z R M U P M K J J Q p! # %~' %~"~!  k ] I M N N T P N Q W K V Q O O L I Z P Q H O Y T M N X Y W N M I S K Q Q E L K V R L S K Q K I R M N P L Q D G O J M Y R Q S X S J Q P Q T M V U J Q S L L K T W S M S G R O N K O R M I M R L R Q M U N K M O P O L O W L U P T Q W Y M O L S N N S O M N V K W S M N V I T L M O U N T O P P P Q R P o! # & 'j%~# !! x M L [ V D J W S Q I Q K J J K O V M T V P O O T G O N ~!~%~, 0 ,~& !~ ~ Z N Q Q L P Q Q J O H J U G N U O Y M K S S L V X f ~ ~ ~ e R T C I H [ L X N I Q L O I K J F R U O K I Y O ? V V F N N K Q I R G V K Y U U M L,` P T R G L R I L L S U R T N P P N Q M P S O R P O M L U G T E N K L G R e { ~ p _ Y S M N X M J R J N T W X L L K$O K Q W U L X T K N I S M T K M P U ~! !~"G" !  ~ b K R T N L W L O U O D N N Q O P Q Y O E X Q Q N N H Y ~">' / 4+/~'g"0 ~ ] P P M L M J S M [ N P K J O O M N M I M R P \ ~! !~"A!~!  k f L L T K L Q M Q Q Y R V M J S"A K W P N O J J R U F U R V U B G(~ P O W T P S Z O S W R N&q \ O N U W R L H O N J U J L Q K O O S K H E N N R O K I U P r ~!c!~!M ~ j I M N O S M X S V N R S G W Q U P L H J U Y I S Q Q K S P N J K V ^ ] ~ ~ ~ h Q R K L Q R X J P S U J I P#b Q T F K K T J M S Q M W K Q ~!~& , 0 ,V%~!~ ~ W F J M K E W Q P V P J S L K J P V R P P S V j! "~%~'F%~# !  j U W R H Q T K M J J H K U S V R P C ` S R T G N K#K V Q J J Q b S M H S P U O Q Q Q L R M S P J Y M O T G F J X O#2 K R O N L T Q H U ] M K U P S T Q ] ~"G$7%U$5"7!  a J Q L P R O U P O M R P G L K V Q X R N D T I M N O R P Q P K I J ` ] W T N J Q L G F K K N M L K I R K U J L S L O R P M H O V K K T b! "~& 'n& "~!  d R H R N Y Z I N O Z L I Q Q K T I K Q O A M T ~!~%~, /~,#%~!~ ~ W P S R M W N G L O J Q J O Q S C N P M X U I S V K P P V R L M L Q N C R J R W V J N M W U _ K K X P X N M I,I P N Q R J L U"h T S U R M E R J S P F ~!I$[) +~(~$^!O ~ A L Z R S O O U O P K M N R G T U O H Y N S N Z Q M G K O O G P M Q P T M T R L N R P P V O N G J O T W P R K S T N O"f Q R X W S N Y \ ~! !~"o" !  t [ R Q I K N R S R"6 S Q J W O L D N R E G G R T ~"/'~/~4G/~'>"M ~ X O L N R L Q M S L T R M M V P F K L M M R N G U T U O K I L O G D X J W ^ H M V U N Q V W K N L M T Y#W L O Q G O G N L M R M N R M V T M W N Q N ] ~!~%~+~.~, %h!~ ~ Q P Q M V N T S I Y Q U O K Q O N J H S Q S P U N E O X W N T K P S T F T N O K U K V V L U T J N < I U I K H W S M L S S X L U O L T P a ~ ~ ~ ~ _ _ K Q P P @ T Q P M J R Q R Z L O K O J J R G O Y ~" %~,x0 +~%~"  ~ Z U S F V X F J J S J K J V L J N U V P O J I Y V J I K R D H H L Q Q U N N Q V L ^ M Q Y O H Q T P S#D O R R H M S U P L E O O E Q H S ] T Y L Z N [ ~!Y$-) +~(~$S!P ~ c J J V N V Q R L [ Q M T N K M P R Q N S S H T F T H C M S I T J G Q N F Q L O T M S N M I R G R O L N Q P#d P [ R P E R P P U Q H L S P O [ Y O ^ N V P H I K K T P F J K U M Q M U ] S D N R G O O v! # %~'~%~"~!  t O E Q R E M S N L N G @ G J V K G O W M S K T P Q S Z K K P U M N F L R S M S L W M P S P H K V J M R P O P W U N F Q L S H S R T L T Q L E P S U V Z e! " $y%~$D"< ~ \ K F N M H W N U F S S N P N P K H W G S N R B L M T Q D R Q O G J W P F T V K I S M J H M ? Z F G K L P S N O M B T"= T P Y G F J W S T Q N F T S G L K R T L L T Y R J N Q L M P L W O V M O I T L O X p! " "r" !  { _ Z L Y O Q H X J Q O O G L R K L L G M H U I O Q&_ O O L P$Y Z R T N O V M N L Q N S M N J P M M S K Q T K N R P U J N N H R G N S M W$< S G U N U K H T l ~!R" ![ ~ ~ V S N L I F P L N E ] V P K N S L I O V X S P O L S C Q Q H G I O J P S L K M R L Q R N N P U J O H K I J Z R G M K Z Y N T M H M E F U G N J U P M O R S N P P O M M W N Q S U K S N&F N W T O N J M M N W r ~ ~ ~ { Q U G Q W D R N L U T K N P W T L S T U P I T M J P R S E T S N#h"l T U S S R P \ N U P U U T R M P T R S S M L I R V O,B Q M K X E L S P R M L P Q V Z U W Z b x ~ ~ _ O T P T E M M S R R N N T N U Y Q H M N S B V \ O R O L B P G G H M R L G N X J R Q J X M M N Q T V O K L M S I Q N P H P G M J P R O R L P J P N E T J R K X N O H N L R M R N Q J X J P R L G R N O S O Q M S X U [ Q Q H K N P V O N H G I L N V V K H W L ^ R G K I R Q S R E R Q R A N T M P U M W H S T C S N S M M R Q \ T Q ^ O N R M Q M T K J K M N L N U I T K J N S I V O U R I S P N ` P Q O T N N M R L F Q L S G L L K @ S F F"O N U M S M M R O T O J Q R M O N S W R K N W O O Q Z T Y"S P W P B H I T R S L M N P O L J J H W U P D \ W S O K P S W I L N H L J V L M M Q N T P Z L W M Q S P N P [ N O O L X J M S L K P Q U P T W N R G P N K F S T Q P G T Q R N O O V Q J X L L I U M P H M O \ K Q R H L,[ Q R R S N L N L S L L T M R J R U O G R S K R M M R T L L V L P O K T Q S V O P S O K K S S I M S P L \ X J$x Q M O X L I P R W J Q U P N G T L M Q O M O I N O P T I V M T I P L T V N W T G V W J M S P P A J J P b T H N L N K O M P S N J Q O M K N Q R F W V J V T N P K I R X O P S T G O L X C S U I T"F R N O P Q P R O&Q T M T T H J N M T H M Q J L V E Q R V L L O O Q K H Q T L O R(Q R S P D O G E N Q P L S N [ K S O P T R N F K Q P O O P S O Q H M T M P Q K T K S J N N O \ L H S#j P S O J J L P N O P N N M K K P L R G U N Q J P N O O V J V M P S S J V T&1 H K N R U Y I H N U K C R L R R N S O T R T X S T R L R V S P L K Q O P W H R T Q R H H V M L S Q M K G M U T P X N H W H K I K S S X I M C X M O P P Q I V N S O L L L O Q Q K S P J R S J S P N U O W R R I P P L P O W O S K P Q L S H I U N L Q [ L K J D K Q P O Y P X X R R O U N P O D S J N G G P I U Q T R C Q O P U M O P R F M M I K U Q"K P Q Q N K P K X H L P K F M U K M W H V J O W M W J Y N Q Z U L F Q T R G N S P M V M#  S M I N L X S K D R P Q G L P P K Q Q S Q J T L T Q T H U M C M O J U V L P N J N M H F R L P L R P K N M N Y O S K Q P E M T M J P N O O L O I P Q N J X R O M P U Q X L S W V T U P _ J U H G G R M S M K S K Q N H N N O Q O S P P S E N O O N R L R I L W N Q K L P K V X R I P Q N Q R N P S O Q O V I O S N O F M L L Y V L N Z O J G Q N F N V K G R O N P L T U L Q R V K I I M K K M R Q H Y N J O Z S O R L H U [ Z Q P S O N G O I K S L N R K L L L L T R L F R P L M Y M V M T P G O K Z U P N L K O M R L H I Q V N G Q L L R T X Z K D O O H L Q G O L L N O O N&e I N G Q P N Y O H K K J G Q O P M O S P J T R N O T O T R V Y Q M P L J P N Y I N L Y U ^ N S M M H T"^ X M O N L P V M M O R K Q R L V N O J R L L M N O H P N F R I Q L L Q G X Q N L L R K J X U R M O S Q O L X X U I L M H L T R K P H V J Q J N H Q T O P O T N S B L M I R Q W J T S K R U M Y I M L L K P T Z H N Q D M I,K J X H Q M Q"! Q [ V S Z W T D P K P K Q P F W J K T S U#' U L O Q K H R V O ] M L N J X N M N N K P Q V G K S Q I K T N M S K O L ?#R L H T N U V W N J P L Q S R T T N P U F L P N Q I L W F S U K M X S Z W S J U Q W I M T K O Q K O M N Q Y D F"I U U T M M T R H I S O P X K T N Q O N Q O R O Q W M R Q S U F S H K K S H Q M K T O I M P K H M O Q M L P O G P P [ M S K O N N Q M H F N J M O P K R H T K T R Q P P O R F L P M P F N J S O O J J P Q P U V P T V V P O V Q D Q K R D Q J L L P R J M N Q X X T L D T L K T V P V O S [ M S O V T P Y K K V J K O R J D L P N D M K N L J O K U N M T S K S K N \ P T S V K V K J J U P X M N S Q M(= R S T H O M U K W,~ X L K Q V R V R T N T Q J I N P J J V T L R N F T L P V M Q F Q X T S V"f K S L L Q I N Q M N P L M T R W M P N T M Q P I H K M O L P J R L U T R S O T K P W N J R N L M O H E ^ F T S M N S,Q Q P O L G Q P L H P M I Q R S I O O Q N H P R P K S N R S J W T J J P Q L O Y X T O F M T S Y U M P O N M K O L R S M J N H&C U M I U V Q W G O P O Q#c S I M S X O Q M M V Z P M L N H P E P K P S S H J J R G G D U O L K R L S O N K S P H O M W O J M S P P M O K K L U N T N W P R M U [ S S V J V R R V R I J T S S S P F R K Y K R K K R J P P J V J I L R"d Q Y J H Q R M J J Q P L Q M P K L M V V M K K O K R I N K R M S M I Q L N V J K N R M Q Q Q O T T Q R R L V K P Q L P O R N U Q V G U L X Z O T X [ J I K S N M N E M L N R L K L T O D M R H R L R Q N"= H L R K K X O K N U O L N R P J S E N A N L J N O P F K G W P H U N O M I P H J W H T R J F L E U Q P M M W O Z M Q I O I M P U K R V I L O N O K R T R P G P Z P J L O ] J N K N S M O O L K H N K [ L Q E Y R M O F G R M O K Q N N N O K P J N N L L V I K [ W N X W M O Q V L S U M M P K O H I Y L D U R O W M O K P L Q P S S N F L U T S M P K O I N L K J H P U M Q R J P G P J S I M I R L N V N K Q N N(^ S N"M N Q M R T O L M N L"Y J K P K T M F L F L Q S N O O L J R R U O V R T Q M T I P L I N W L H N F J K C N J N Q M O D H J P K M R Q F T N L Z Q G Q W O P I U S K M O O P G S M S N T S L N R U M O T M K S"D I R S N M R S R Q H I W S S M H L K Q V"M N P U G A M P Q N W H S X O O O S L Q J P K L R L U O G O N P N N I R P Q O M S Q T S K I R P S V U J J Q K U R J O Q E L R O C N R U N V J K L O F J S P O P O N L R#9 O&} R J P K J M V I H H V N L O H S N Q L Q W K Q T P R S K R H P O W P S Q P R R L U [ K O U P N V G O N L I I V R N R U L U R N L O R U M P X P T W O L [ S N H K N V,z Q I G I R Q Q U R M T K O R L W F P P N Q O V R R O P U P K U"B N U C K R R H Q O \ J K Q Y O F P H J S S P O N L K O G U K Q S I T N I V W Y D U S O L Q P P P M T K O Q H J Z L P O N S"3 O M K M N H V O U G O L H R L S O O I Q N U H O R R O Q N J M N F F L V K T I L P M O Q V M M Q S J Q P M R F J J A S V O Q P P [ B U V N"I Q U I L C K I R F H U J K M I J S S L Q O P O Q K P L R L N M Q I R W M Q D N M M P I O S R W H T J V F S V V K Q N M J S E V T R L H F O Q Q J S P L T F I P Q Z H M T L O F Q Y M N O P S R Y O,\ H M R L Q V W P P X U Q N M"I I U P K I N M J K O O L N R L P E E I V O I M Q I I O I Z K D X [ O Z R O Q P O U N O O P M @ K N T W S S S T W P V S M R J U K O W O J W I P R P V P O M Q P K H L N A R X"t L Q K R H I L T I G U P I T S G S Y T K U M V N R R V Y T M N R G L L Q Q P O Q F O L H S I K K P W N U W I H M V S Q O L O L O Q R Q O S L [ Q N O I M J U X J M M G P N O J F L P N Q J R Q K G S T T O N V U L O I H O Y L P L K O F M F T L L K L U L O P S S J N M P S N R V F P P U J M M U U G J H K R J J M D R J W L H J H(r O D N U I J I K S V W S S S W P U T M P M F O P G R U Q Q P V K I Q O O S J M Y S N R O O P M P P W O N T P M V N P S S N Q F M M L Q L F M L J Q Q P Q N U Q J V S O F J I D X M N T R O Q N P N P J R N C O I K Z M P N G W S T P T V N R Z Q L Q V O H T L J M J D H Y I M L M S L P U T N I M L Q O R M V P J N P Z S M X M U W L Q L O J N N R P"c I J U N V P P N Q E N K S J G N R W F S J O Q F M I Q F W L N R N Q R X K K N Q O C R Z L I L I Q R N M J P I P Q V Y H F V K H J P P J M J G O N V L R(I N R J H U Q M S T ] P Y L P O M T O Q S Q G T L L M Q E M W K N U L O S N K T U I U U S V G V U U Q L Q P H H N Q O S Q O I N I O Q U R G T K N R S G S R R H P Q T I O M T M P K E L C N U Z N P Q G I O O T Q H M P Q E L Q J X O S I K G P R O V N W Y U Y M M ^ I P ^ L R M R O N M O P P O L R Q O P Q N H X P O K L N V M O K N P T T U L O N T M [ T P S N V J Q O P M ] P O O V L P R M S V X I N P O S G R W T N M C M S M Q M H W T N J V J L U R N U L N P L J I U X I C T O M V F U O N L N M L X N N T Y S N R Q I W P R P J T Z T R K P O N O V S M I L Q R S O W U P R T Y T E O F U L Q R G P H T K P O Q S J L S U V M H L O R S Q P Q Q Q E I D R S R N V N J W K M R K N L O W X S Q H O K C S M Z L G P G N D G P P M J R N M N L V I I Q S K V R O P L T S I R J L T O O Q Q Q S U N F E M T O U C X I T Q W U S G M Y I S S O Y O O M P N N Q R L J N G J O R W M L K L P O N M Q M P T P M M H Q Q G R O I R K J I R M R I P V L J N W Q T H R V K R O C Q U P P W T M F S U M _ K J N K M I R T P X H W W G S R J L O R Q R P N K M H I L S G M V Z R M L Q [ H Q V Q L Q L O J O B I M M T [ T [ D P Q Q"| N F I R S M P I D S J S O J M N P S K X J K P M H U F Y K N Q R T M V M U P U J P"X H L N O S Q U O Q M U K G O R W N T P K P N M L M O Q M I F H ] P X T R R K O J D V K R S J P W J M U J J O Q X S R R P N T D T L P L O M O T K M P Q U P W S M X K R ` t ~ ~ ~ x Z P H L I E D T H R T U K N J V N R P N O O L M Q F Q Q S R K L R V N L K N E Q C G P N U V A K Z N P W H P S N P P J W K U M V X R G I Q R P S S V I N M K Z X I U Y R S S U N U H R U Q Q M N N H R N U N M N G N P V S P N N P U I S l ~ ~ ~ h U R J E S G O X P P R M V O&y Q L M T R N J K N F O R$  H D T K V J Q N V P Q M O S W Q K W Q T J R J Q R N G N K M H F N N O S W ~! " "~" !  ~ W N M P X P Q G J P T H Y L R P T O T K N K I N L H K N Q P(X M K P O O R S M M S T$J F P G N T S Q V G P M M L P W Q O V M Q [ M L E P L P M S J D O#j M S M Q C J L O \ Q M [ T Q S V H P G K R K K O Z O N K N @ R Q Q M N O V X ~! !~"D" !  t V Q U J ] U O K J L P J$~ E X N M W R M M H S R T"s L G U N T W N Y S K L S U M M H N X Q M G M U L < J Q P P G L Q L R R M H n! # &Z(C&r#'!  k X N M M @ Q L N T M M P W O L V P M S N$v L R U P [ P P O L R M K G M N K W U L I T R G G I H M J X Q P P O"a T J U O E [ I I D Q X I V S J P L M M Q P S G G E F L K T X N N M L Q G R T N T K V Q O$9 N U K L Q S D O O G H R o! # & '~& # !  e T N V U R V S [ P Z L V I I F T Q K R V P ^ K O O P W I S I Q Q W S Y P T T \ G X R N T K M O P R T N G L N I J P K P M L X ~" &~. 2 . &~"  ~ O Q K J Q N P H M I O O J W R I M Q S U M V S K P M X N V R S K K P R R P R P O Q U G N O K J O I O P W X P S P Z O I L K P I K R G P P Q G,  S Q R L L R F U Q N Q P V Z Y T Q K X P P V O S L Q Q N L J P T O O U J V Q Q M Z ~" & - 0/- &8"  ~ ] T Q N V P B L O M M L S S T Q G M S T O N T K P L H M M W J I W H ] m ~ ~ ~ m ] T X G M G L P N K G P C J O Q P N L T Y ] ~"a(d1~6f2 (%"r ~ ] X A G H O L T V R J R Y O P Q R J W R O M O N N W R K M M L N I T J I M I L Q S N K K O T R G O [ N J N M R W M H Q D S P M P N K P Q P I N I J S R N T Q Q U S L G T q ~ ~ s h M W N W N W I Q J M M N S H P W I H N Q T Q ] ~"k( 1 5"0l( ": ~ \ T T N K H G K T M Y X U O N V O O S R P C U P M U L Q O [ K M R Q ~!."<"`" !  ~ W R K E N V E L P$N Q T N I S P D R U L [ ~")&~-t2 . &~") ~ X M L K V H N N L Z N Q Q U S V A H T Q S P I S F W N X L Q I X M X K T X J L M W O S S P K Z J P T P I P P R H P I R Y P M O S K O T F S C R K I O H L W H L U G Q e h! !~" !~!  ~ X T S P F L P R K @ S H O O K S P R I L N W ~" & - 0l- & "  ~ L B Y S T N S U L H J Q O(^ Y P U W P S L D R P N M Q S T I Q S J l!(#7&~(d&l#3!  q Q K P L G Q Q M X T L J S P N E M Q \ Y ~!+# &~(m&6#%!. p W P Q E M P L K N J Q T O P M O L M T K,~ O I M H S J J N Q M Q S L L P Q E S N L N P M M Q T P N H K L Q R ^ S G O M O O Q H I P P M I U M S P"' O M S I L Q M R S d! "~% 'a%."~!  e Q T Q N J H N O K [ R"& G K Q R O O N M U s! # &3'~%~#)!  r R K J T N O Q S W U N H J L N U O O P M V O K Q O U N P H ] R M W ~" &~-i1~. &m"  ~ V M I N P P J Q H E T M Q E O R D K J I a ~! " "~" !  ~ [ Q T S R J Q T \ N I Y G Q P S R Q T S T L R U E K M R E P T M L P L K R L T I G U Q T N Q U M J O S O S O K N S P U K L K O W&H R H R L Q J P U V I P S S R L H K V |!~%4*~.~+2%N!~ ~ X R H K U W E I O M S T J L F N _ M Y N K P ~! " "c" !  ~ ^ Z U N V B @ P N M S I L I S N W J N L M I U M J V R R Q Q K S Q R ~"p(k2 7L1~(2"h ~ W H J \ J Q U U U M O J L L N W P Q N R X T q ~ ~ ~ | _ P L L P D G A ] M P M M M R N O Q Q Q O V S J K P U L#. V T O Q U Q K K N K L C T H R K(` T L R L N M H N K N J V S K J O I O U L S [ Y C M R(  K R V K K U B R S S U ~"#&~. 2 .s&~"  ~ Q O T T G M I M Q V P Q Q R S V O J \ S O Q Y m ~ ~ ~ h a T P I I K T K N K N I X O Y U M${ J S J R L S W L K I S K V N R T P ~" &~-~2 -~&k", ~ W L B T K G U T I E K S N E U N P Q I H J J K T T P P R S O N N K X Q R R H O P K T T T R S J O I P M I L O Q V Q P O P R N T P M R J M K V Q J Y O J K G K M P R O G P"% M I V O Q F I Q Q J O K L F T K S S G J S O I E J V v" %E+ .%+/%W!~ ~ V P H M P L U Q P R N X R J M M R T R F S Y K S L T V W P P G K J S M L L L P P R T R S S Q T V U R F R K B H J L O U M T U N j!$#D&~'~&~# !5 n E Q X L N L R O Z H M N O L M R J Q R M E I Y J N O K O G H M P L K O M L Q O N I N V H S K R G S T P R I Q Y H M X#E W S L O U T N Z V M J U O K H Q P P U K R T B Q U M G Q H L P N Q N E J P Q Q K X N X V N O M V S V S O Y! "~%7&r%+"~!  l I K L S J J N V O O F K Q P P G U P M O V W O X R V U K M R Y J K N O T L H K Q N G H L U N N S E K O T T E R K Q Y L L N H Q R ~! " "v" !' ~ U Y M N T M O N D T S P Q V Y O K N Y S R S P S U U N Q G T J V K W S O J M P G N P J I Q L N G S L V Q H N K R O O M G S#> R W P G P M P T T P O L T V X Q U K O G R O O Q O T S V J N E O O"V G M I R L P Q E J V B M S E Q R N w! !~" !~!  r Q T V G M O I L N M L B R Q L S P M P I L M G V E V M L O V G N R P M T W Q R V N I L O J T R [ P H [ E V Y N J U J Q T T O K V L X j ~ ~ ~ u Z K L L E M S Q V R T#d N I P U V Q L M J P M N N L T Q P Q K H T S L L O ` M K G J M U N O J R Y L K M O I S E W R K K N W K G R F M S P P P O N C S L U R L W S N P J S H S N E L P O G N S P S P E Q M L Q W J S N D I L K X T O X e ~ ~ w e Q I I T Q H T S K L S D O Q R V G V S L E N I P R M O M K K S L X L W H N H P V I S V M I W N S R Q E J J D F P N Q [ J K P I L M P S U ] e Z K X _ W P C T L O P U T M H S [ Q L M L E U L O R T U K K V K Q P Y N L L S V P M U H P W O M D F I S P E W O W L G S N T V N T R S Z O N W S G J K @ W K R M M Q O I N Q J M E K K P N W R S U V T B P B K W M O P V K J L G J T N U O R [ ^ L O N Q S S M O J O I K E R S P T J Q T M Q S V P K I K M J M M T V R H \ Q F K R O U W T M H Q U K P Q U S J V S S M S R R S I N O M N U N K Q S O Z R Q L K J L Q @ M Z K W N O I M L W X J G V R P P P J L K W P W N Y V N V U J W M T D P N L G L G,_ U L K M P Q R P M L R L M P P,C K N X O Q P Z Q K Q O K F O"9 P O Q P J I J U O L S G P L N Q O I S I S N Q N N R H G R L J M J H N V W U N U N I K P G [ S H T H N O U L M R I M T P J S I H S R S K P P P U P Q M O L I M E R W P P H O M T T R,~ F P K R N J K K P Z N R N Q Q S R P K Q V Q [ E J W S U K O R P L I S N M I N T I O J M R L J P R L V K P N S C J M W W M Q G P L R O \ N H O M R N Q M K G L Q N L P E R R R O J N O R Q B M M Q#% M N X K G I R ] O V O W F H S I N P N R J L V G$  M O W S R M K P M M I Q V M ] U O W U O C N S O H K O G P W J S R W J P W U U P S T R Y U J S K Q N S Q R Q L H V M P N P U V M X S X J T N O R W M F P Q P T O W Q [ N V Q Q M L R M F I G I G P N G L O Q K M S G R E Q H P L P M J T J L S T S H P X G T L T O K K M K I S R [ P#6 R L K O K P R S S U N P U O S L G N Z K T V O V V P R S I S U X M Q F T K L W U Q K J J E Q Q F Q P M Q#J G P V R L Q L C L N Q P Y T Q S Y O N J K P N S S Q Q G N R H S P Q P M F P N T T O P I T S I K F M O T J P M N O I R Q Q J V F U P I J P O K B P L Q T J U P F U G P U N U O Q R Q L P P J T W I S U I K M S J P Y O M R V P C Q M N S J L W U N#~ H O ] G L P H J R Q M Q S V O Y N N L N T O P O I T O N N M V Q \ Q T L P J U K N M L Q J N L L I X P S T Q O I O K R L I I P R M M ] L J F T E S Y Q P R V K I N V K R S P E R @ V I U M L L L O N K Q M J I X S N O E R P N Q L P [ R P Q N X W J X M V K M K E L N S R O Q O P R J P P O E W A R L N R H N K B Q O D O N X O J L G Q I D T Q Q S Y K > G J J Q L T T H \ Q K U Y T V M H P T L R K K G T L R M L E R R P"E F Y#h R N M S O R S Q V P J J S N S V O S M L Q S Q T E K W R R N I I M H V S N P J L T M V Q J N K N Y X M G P T V C E M V U P N N P M X T W K V O P L S A O V Q P O P R O O Q P R N P M G O H M(} R R O H P K(; H L M J J N Q S R P F O T J Y O K T N O V F M R R O S J J X N M I Q Q C L T P O K N T K N N I J V S H P I S P J P U J Y Y P O O R U R L H P M H I S R G V R M N Q P D J U O Q M S I Q N M P N P K N E M M C P S Q W W X P H O N Q O Q S F S N O H H O F"c Q G U O G P T Q K Q R Q S K O N M G X N W Q Q I T R N N L P Y R Q K M U S N J R M G P N V J N J O O X X L L J N L P M R N W Z I T V N M K C P Q P D Q S P N P O L J S R K R H I Q T N R T Y Q U S K F K R C M L O O X N U T Q T H K M Q R H K H N P C O F P Q T Q N Q O T Q O K M R N J J L K P Q S O Z R N P H N M S K P Q L J N Q I A P S P L E P"H T O F M K T R V J N S P M Q R P M P Q T K W M P L J O Q W S S R S N O O S T U V R G C Q N K T P O N V O N M H Z H N V L U,m R P S Q R I M L G J O J K R N P P T Q P L W L N J O O S S K Q R S J H [ I O T U Y P G S M S,d R L V J V U Q F W P O ] L K J L S S R J S F _ V I${ N P X C M S Z"k P L P P N T M W I G F R Q T X T H T$f D O L R Y U S M S W J P O R P W N Q M P M Y P P R L N N O M S W W N M U V T R P K P V O J M Q K Q L O R M Q L K R [ R K O R N V X ^ L M U S Q M N R M H E G O Q M I J G M P U G V W M R N N I X S W W K,@ N P I O M M M N N R N Q L N Q J Q Q H N L I O N J Q F R R L S T F N U L F M M X R L H P U U M J T W J P N S R N Q I P Z T P U K N P S I U R I K N G W L H I O J J N G K R L U L P Q Q K F O T M&> T,# L J I I T R K S O Q M L [ V U O N X L Y(- M N V Q S L P O P O Q N V S E J H Q G U O U M P V M Q Q U J,n P W S V N W N V Q U Q R O N J L J A M L J"C V G P Q H Z M Q O N L I P P O J T N S W T L S Q T Q S N J U K L M Q F \ O H J W Q E G K S J N M Q T Q N R O R L O V M E S H P Y Q R M D M P T M K J Y P J G M P N G O P S T Q Q O K N O O P K T R K N N I X Q Q L Q U Q M D O S P R V Q J H M X M N T T O A R O R T S N P&Q O P T U N S M S L Q O R U M K K N N J M L N K H S U R Q R G N T Y P L P J O H Q P U P J J S N L P S P U Q Y U M O#4 T N F P T Q O Q O"c J H M P R K R W S P Q P M M K M N U L P N V L R J L U R U L T P U M P M F P M M N S G R T N S M K J R I L N N U H Q O I J S Q O O P K N R U M M R N M U K L N J V O V G I J P P O L J O M W S S T W N R K P P R G Q K P W G X L Q G E L R S H F Z K"a N M Y Q H L P Q R T N N H T N Q J E P O V Q N G R O T Q R X S F N C K O T [ G Q R Q L O M H Q P I R O X O U Q M O G K Z J S L J H Q O T M R ] Q H O K Z K S I T T J O U N K O R N P G V J P T C I @ X W P F A S R R U W T F N N K I Q K C Q G Q,2 M$  U O _ U S P N R S N Q J O U N K M R M V R L Q N P S Q Z F R K R N K N U W Y S H K O V O H M"I M R P I N P M Q W U(  J K D C L I I J O K J K T O U M U U R Q N N P K V M V H P S N K P P T E R R M T P V H R R a S N Z I K R N R M N Q Q P U#B#h S R I J V R T D O O R F V M O T"4 H W W T P G H ] T O H K N K Q O V W U T U S T N Y N F T G R P E K E R N L O W O I M V Q R L Q O U Q I M T U L L Q A P V I L K O M P O V P Y#e L L N K M W L N D Q O N T F A$] L S R P K Q J R M T Y G V R J X M V Q R U J W Z L H K N O J X J P R V V Q Y M G N Q O K M L K S O I Q T T R M L S H V O J P L O O U T N F P L S ^ I K E S L T N S Q K Q U G V W O P P P Q N N Y T O N O O P T L S P M N F V R O F Y T O [ O N H C N N G Q L W P G U N J U N M R N R N W,C Q G D Q U U O O P O K J M I F P W T U H U K G P K P L H Q K Q N Q Q O Q J M S J N H R H F I L U I H M L W J Q R D J P H T R Q N L N N K N S Q M M T K U J R L K K R H M M L K K S L W R R E S N J L S U O H R N M O V J W Y O C Q R O U D R K R L S K U Q N O G Z M N W N K L N O L O S N N H J P Q K U H N O Q K M J Q L Q P Q N S N K Q F T T P O K R Z M O M K P L O Q J F V O R O N N X X N K R R @ R O X N U D S S L J V H E M H M U V V M V I Q R T X L L C J J T D B J O O P M D T S N"~ P V ] K P N Y H T O P P R H [ \ Q R N T P P R R N R R K I K X L M O N S M U N K M&v I O P N I T G R Y T R N P S K J O P M J F S N H H#F W N S P U Q L O P C P Q N S Q L H R P O E H S O I Q O Q R V P [ S K O O T K K J L Q P O M O E L P$g P O J I O T I L D L C N O O N P W S L R R F S O M L$C Q N S M W N S M L Q K J L U T L K F K P T P R J L O T J R Q V P K M P S O N J R#E O U M S M N Q M J Z Q M G S T S K T P P T H U G X J Q U L M P W N G K O K R U X P J N W W J S L T I M C V W N O Z G V P I V P J X H L H V M P V P G H P N Q M L N Q,~ Q O R O L S Q P J S N N T V N S L Q W E N K S V O O J Q \ J Q X K M M Q N Q O R Q J J O W V O G N R M G M I T N Q,+ Q R O V J#H W Q U J P J M K I P W E K R X O G J K P M M(  M T M E O S N M M R H T J \ S H H H O O S R Q P J P I V K K Q P Q O P Q P P J I M F K L R V M G M O T H J P P P O N R P O N L N G Q R N S L N X M R Q T I P Q K M M G S N T O L Q P N O L J V E P E N M L R N O P J J Q N O S L R O V R O L S S R V F M P L O T U T K V V T N N P S T Q C U K V \ P H N O W J S N W V U L O L K H O R H R N P L E Q Q K O I Q T O R V O S P&l T L O L L M H J ^ L I H W Q K R P Q I K M G M N L K O I K K K E S P S T G M N O R R O S V J J V W L L L O O K U M V G V M P J O H O R O M T,~ X$! N S Y O I Q T P U T P L S I Q,z R N L V J J S P F U L R K K T U U R V P D N Q N T L K V V P J N J J W S M Q L W M O H R U R T O P Q K Q K Y T L O [ [ K ] T N M K M M M R K O R J I V T O M K N S T R M Q T K P S V L N P S K J I X R J K T C M V O V U P R W K P O O H P R M O M N O K Q U P K T W M Y T J L U$b R Q N O R T P O O P R K O Q U R O S O Y K W I Q R U T R D H J E P J C L P L H W H Q O H H G L O$  N L V E U V T Q J Q N O S P T J L E B K M P M N P K R H&. L I N G O F K [ T N O H H E M Q O Q O S L V C L T L Q J U H G K P M X Q M Y P O X M Q I I K U N P U P M V Q M R P N U N O J L J H W N X L T S Q N R N L N K T R V"# M K Q O F M P H I O U X P M M P K O L P Q M R J K J P Z L S T K T G J O K T R R N L T I M T O N S R V Q H J R Q O N L U Q X U L U P H L V Q O Z I H N P S O N N Q R Q Y J U O I I Q Q N L Y L Q(  I V L J Q O N V P R V R M R L R P M O J V I M L H [ N Q P O I S I W K P N L N Y N L O [ S M R B V R J [ J S N O Q M U K P Q J Q J H Q Q F K Q L K P T O I H O O U L O K O Q Q N S O W G P N S N O E O H T N R Q V T R L H N O P M S T O U N X J K M O V N L N N R O L H L P L Q L L T U U _ ~ ~ ~ g ` R X O I O T U Y D P P H Q B D I J L L U U S Y O H S L Q J O I T F P N T P S M Z N#! N L I R O V L U T U Q K P P R L M O R R N O O K P L I N N U ] H O S V L K [ K P S M O Q R G R K K G#Z Q R R O Q J L T O P O R P K R O X P G J T N O I L K G L X P P G P M W P P O L T N R M W O L K M Y N O O M Q R O R I M Q G M H N J M M Y P Y P I M U P K H H S L K T N O Q Z N T R O Q S ~! " "~")!  ~ [ J O S M K N M S M P N T Q N O M N G O S S"5 R O K U N N I O S Z P S J W Q I J K T O O V P J P#E P N P O Z S I L P Q N J T S K L T Q Y P O R w ~ ~ ~ k Z Y M N V P L T O \ M N [ M I O I R I P T O M T Q T F J Q S L O M W G M O S P F O P M I O R E M S ^ L R Q P K O I G N P A N M U L P T O W U K I O P R J K D P R P U U R N I R V J J P X Q H Q P O T T T S J T K R R S ] m!7#k&~(~&~#x!  p L J N J Z K Q Q O J P Q N Q Q M S T L P K M N Q T Q P T M S N M O O I O O N S U F L X R T H(~ M(h L N I Q N U U K W P U I O L G W L L N ^ ~! " "^" !# ~ ^ J S L O U N Q V M I T V M L L Q K J W J I M P S T K H R Q V N W Y O T D M R O T K Q K U T K T S O O O T G S S Q Q W R O L(x T L P K W L M Q L J T U V U G F O N X J W Y O H O I N J M T L D K R Q L N L W T S R T Z ~" ' .~2~.~' "  ~ V P X N U N N H S O Q O N M J H W L S S P Q T L ? M L N P R X H K T K Q O R S R V R S D N O L,H R P B O T = T J U H P O N I J V L R T V a!(#>&~(F&~#-!  t R Q Q O P [ R R G J R U M P S I I P N L J S Q H S O N N P L K L T ] P V X P H O T K P P O P R K T L I H L G J Q L R K L I B E L G M O O V P T l ~ ~ ~ e U Z U I H Q Q Q T J P#J N O J U S R R L K P N V X P L J M \ ~"~) 3 864 ) "s ~ O R J R F K N M P P T Q K N P Q K R N N P L M D R F J M I M E W J L G R#f M O H L M M L O O O E G O N I W S > L J ^ L S J P ^ H R O J W ~" &~.(1~. &~"  ~ Y M O N P L V K Q H R I S P H W E P R P U P M J M M P L M N S O O p ~ ~ ~ a T L U S H C S Q U N W U F W P U L F O L R R L S Q P P H R T E W n! !~" !~!  n M G K T P W O F J L S K H U P N [ L M J K Z H S ^ S I I ^ ~" ' .~2~/ &~"  ~ c N O N R Q L K O N O [ U E X U M X N S M U N R U Q M K U I Q J J L W P T U I P#T P O M Y O N O P M K F V T H I S V M J P Q O L S M M \ ~"~( 2 7 23(~"~ ~ Z Q K V J J K J R U J S Q M Q N L R N P X S K Q P M U Q O M J O }! " "b" !  ~ N K N Q C ^ G J L N Q P Q R J L S R L P J J D Q R J H I M G h! "~% &~%I"~!  R P V G S W S V T S J F K S M K K U G K R J N I I N P Z M i!(# &~) &~#?!( t H R T J M P R R U S R S K W U L P F X M,f G U Q N J S J H M M G$\ O M S F U I J O P M H U R S Q N M K S L J O G O P O T S F H K P O C X ~" ' -~27. &~"  ~ R M R K S H O E X S D Q H Q S O P N F P,\ P L P K O T H M R Y c! # & '~& # !  r ^ N V Q Q C T T S L N K P N L K L O$& \ N Q Q V W X K B S ~!~%;+..N+ %=!~ ~ X G R Q Y Q T N G M T N G N O P O E N H S R J M F K P R W ~! " "~" !8 ~ X U D H L G R N P P L M M Q K S S B R R U N($#\ V M S K"5 N M Q H S H O K K N R H J R N F S M W X Q T H P G J K Q I N R Q L Q M L R R R Q o!1# &~(f&~# !  m T R M P L Q Q K ["I Q F I S K H H P M P I G P G R R O L I N Z ~" & ,a0O- %~"  ~ _ J O N O L R V N R M M R S K M H L M G H R P G R I V P U ~" &~. 2I. &~"  ~ \ U L P J P M T S N J P G P M R R G N(r R Q N M J Q R B R R k ~ ~ ~ o X P W Q N X L P Y M T U B S J K F W P Q O P G P L K Q P L L I S R R L H H Q H Q J M M J O Q N W W H V O L O P N N P R R Q M M T K P I P O D V ~! " "~" !  ~ Z M I G M S S I T#k ? N P S V Q K I H P H N L R V T P R H O J W ~"\'~0 4~0>'~"i ~ _ N X U O K K H P G L R N J M,~ P U O N I N L S M P M R R ~!~%;+o. + %!!~ ~ V S K X K A J W J P M K W Q J I N Q W Q O P Q M J I H V L O R ^ ] Y K K M P S W C N P O P L H J K L O"H P Q N M O M R D V N Q N N Q V S N M U U T O R K Q R L P S R P J H P N K J R V S O P T O M P J O M Z Q R Z J Z t ~ ~ ~ j W N Q R I L L P R K P Q L S I X O U P J R R N M T G I U R G L X ] ~" %~,20D,~& !~ ~ [ R L G L U S N L J L L O T M S W U F N M Q G U F N F N I f! "~%J&~%!"y!  f I R L R K K Q J P N L M S D P L G M U R S N N H L O K F N V S O I R M Q Q M T O L M L P Q S B M M P R D O N Q N S K K L R W J W H N H L T E L O M M P V M U N T O U S H&R#~ M N O L K R H H U J P U O U K U T P N V M I S \ _ U U I O M X S O X K S S J Q K M J S J S V R R M N O U O R G R Q Y N j! "~& '~& "~!  q N D K M J W O P T M N K Q(k N R X K I N R K I S L V L Q Q W k! !~" !~!  z P R L C O R J S I R S O W,$ M U X V N&h K U M M J Q R P I K N G U T K Q K X P U I W G U O P Q V Q O M R O H M X P W K Q Q D M M T C K [ M T N K H P Z I H P O N P Y U C K N D L#$ P R S [ T N I T Q L O N B Z P S G R R X M M R R S R P Q P L Q S R U O I R J G L I T N V T P L I Q L Q N R J M Q M P ~! " "]" !  y [ N V L N O N H S W P F S S N N L K K J M P S T R V U I W I J R ` ~ ~ z i ] O F V S L S Q P P R C Y Y S H M K W J Q K K S U T O U H N U M Q J Z Q C S T R O K W D J S N H J R J S T J L M K M Y P K R M V P P M L C S Q K K"H Z M U W Q W N K I N N F Q N J K W R G J Z S K S U S J L T D K T N F N R S L Q Q K I S U P H O R R Q Q T H R R N M U [ L N N Q \ L O S R T S C S T N _ i ~ ~ ~ j Y O K N T G L N P K E L W O N H V P Q H Z L N Q R L P S M N I H Q M T X I L O Y O I U O F Q N X T K I R U M N N V M Q V T P R J L U K V N P Q U R O M P T S S L R U U U P M [ V T H L U F I K M#< N W M J V K O N N N K Q U J J S V Y I Q L T M S U I G J N R U P Q H S S S R N#l N V O Q N P J M Q Q O U R Y [ N P S L U P Q H V T R J O Q K N I H G W N V H K X Q O N Q O K S L Q R L L \ T U K S M @ U K M S G N Q P N U L Q R M N M N U G Q L Q L J H G R O P V O Q K U O N N N I M L T N S U H K V O P N N M L T J R Q R O T L M \ J O E N N F K I N J P L S G J Q T J O T I L M P S N K L L M N O P L O Q F N N H R H J S M P H U R W T P V R K K O M N I S S \ Q F U X P R Q S T S O J K S Q X N Q T H R O N L Q R S P J N P F J S O K N M J U N S I R K P U O X N N R P J U T P S H S N J F N S P R O G T N T W M T X R T U L N S R R Q M R S M R M E Z O K G O P Q J R H X O \ C S J O N G P N S L O Z J K E Q V S W K N O M T O Q P N L O K E N S R G N N L L P P \ \ L O P R J N S M N V P N R K H L N N M J I R I M M N O O V G K [ P I G O O S P W O R,  E M Q U P J R H L M L P I F L V E G K O F Q M W V M X L F Q U M L Q H J S Q P N P M N K S W L X O M R X K O Z N S H J J O P S L P L N Q P O Q N K K M U O W O M N N H Q T P U J I S P N U J P V L M O M O K V K V J L M F"J K R Q Q J N K F P R M L Q R U F O T O L U I T K O Q L Q Q O L"] O T S#O G U O R I J Q I T P Q P T H L M I P P H I S I O N M L T R N L M K J I R M I T R M J J I Y W O F L E V I ? X N X C L K M Q L M N S E U O M G M S Q W S H V V Q N Y J P G F V L F I M O L P Y L N I J R U W P P I J M N N H G K N K O J Y S L P O M P W O R K K V W J M I E S N O R [ E N Z K L J R T O U R N K K P O M S K M E K O > V S K R L O Q L X U W I J M T N L M T M N L J N V Q S N S Q O R J D L O M L T W G Q N U U L M T E S P S U S T N F M S C V P T U Q Q S Q S Q L T V O H R R S O H(g G N H S U K U O S T R Q S U M S P P V R M M U I L P K L X F O O P P N M O F N P M N I S U A M W T P Q K R S Q Q T J Z Q Q U T P M L M H M L O O H U P Y V I O J W O H N N U M N M M N M M C L Q T M M R Q V P M R S S X M P T M S J L H N G V U J I W L M O N A M P O O L ] U G N N E N X P N O N N T L I S N P F K J L M P T I R N P O K I M L N L J Q T K K S M I R S X W N O R J O Q [ O R L M S O S X Q V I K J L G W J O N Q Z U S N P M K P K K V J J R O E Q H K M N X J R H W K L K P K N J R I U L L T M P N Y J X D L R ] N O R O F I R H X R S F K R X P M P H N K J M V S L N R S K H L O Y O I J R P O O L L T L K P Q L V E$a V Q Q S C I X Q K C S N R K R S J T Q O#M T P S O J U N W W R J L K U Q K L L G R I K I,v R U R N M C Z N P X O M P X O T N U I J S S S R E Q H K N K N L J S S X S M L R J V P B G V D P Q M S O N Q T U F O L G K X O Z M J F L R Q L Q J G S O S P S K N N R P M J G U U N Q O Q V N W V M E R I Q S L T G J N N N O M Q S H N K J S F I O Z E I S M E T S J I S N N S Q M Q Q Q M J I T P S U I N T E U S K F M O W&~ U N L P D P X J V E T K V Q E P S H O Q Q R K#Y O P K I P P F K Q P(z H S J Q N N J S V R M Q P X F M L N T M N H H R I M O Y N Q S M M E U Q Q Q W B I O T G N I Q P R J B W J U H O W H&N N C S K N Q J V F V,m M J O R R S I T L S V H L C X T M R J F I P K E L U L N S I T S N J Q P U J M R H P N N N P N Q V J Q B L V C R P Q O P N J J O W U X U O T U L N M S N J P M Q Q M S R K P D O W M P I V L H D I P O Q S Z Q W P T Q V O M O O O N K J W P E P N M J R O N H M O G P M U I R M Y#d M R T M T V Q I H Z M K O O V N N P I T O R O O O S H P X G H T P R U O N V V O P P L J M O O I R N M P J S R P N E M R P H O T L N L P L N Q S M Z K R M P Q N M Q O T T O R [ G M F U T P N Q I G G Q Q S P L K H ` O M O S U J M O P G K Q Z Q J U M V S P Q J Q U K L K Q M O U H S S C W X M M S M O R H T Q O I O R L M S K M P L J N S Q M$` T K O K Y T Q S Q S O S K S F O R I I J I N Q L R C X K Q P S M R K R T U W Q Q R S G Y R S V Q M E R J R P R F Q N Q O I O K Q S M M Q V J U S S P C W K Q O C O L K O H V V S F N E L R F > N D Q L S O K P K I U L T H P U N L Q Q N W N J T F K L J U C P Q N O K Q J V N P L N M N P P N K X O R T O P M N V O U K Y$* M L [ J O J S P M R R K X U O E M K N V M R K P L M D M L R L J G T U R T M U N B V L N H N R V S L I Q J O D O W I N M K N F Q P P L O Y K H X I T V Q H J N U R H J X D F O O M T M V M K S S Q P K I M N P T G Q Y E O S P M R O Y N I O F U J H N O V V M G I M Q K O E W H T L L P Q P I C Q W O O Q Q K Q L K N K U I R T A"q R W O T S Q N K S H W N P I L L T H [ R P J O M N O D U Q M N Q M O P L P M Y O P S L T R S Q Q R Q J V M @ N M J P K Q J S O J \ I K G O N M J S S(% U P I Y K R P T S N F K V O K N N N S N H L J K O M Q M Q Q R J R N V P L X M K X M H K P Q P P M N Q X L V T L S G E P T J L E T S ? L J K J V G N N T S O L T V H Q T X Q K P M I K R D M N Q K N E I T G P J T G E S Q R Q P N [ U ] P Y Q U N&M R K Q P Q T N U R K I U N J T U O L P M K#[ Y O T I O N I R T O M L T K V L ] T Q P D P U I N P N P L N T K K R G Q V V Q V(~ O D O I J Q N R N Z T F O M E R P N P P I M K M L N J O T J H T O N L T M R S S M M R K N S M J N S M S N N S P N J O G M R P G K S R O M R V T W S M I M K O Q L K N P T O R N O N T Q L K G L N Y Q N I Q P Q P#g M N N Q N ] K N K P R#P O G \ Q Q O N G C W X T L K H K O H S V Q O Q N P H O K U J T(e N P W Q M P I Q O Q N K P P Q W G Q Z Y R I Q R P L T J L T J V O K K S P M L R U K O X L O L G R Q L L H M U P Z R E O M N N P P Q I I Q P R F S J F M M P U C L M I F H E G D#r G I U O Q N M R O P K R P J B T I M E O M Q R K T Q M O M P S"q V N O I K K L Q R H I Q P D P K W N T I C S H O O O Q S I R Q G O I P P M U N T$  L M O Q O T K R J X C R S P K S F Q W P V U O N Z R L Z R V L Q S N T M L U K U O N G R I J N R I H G S O N M O S X K L V W L E K P K W Q O M Q P R O S N @ S O N [ P I M R Q I P J W P I W O T L S O N H P O T J P O"C O"L N Y P V P R P N Q Q S T O U O F F P T \ P Z T V T N M H L T F L O P R L I O S L K T O D C S M,~#V M E G R R M H Q Q R O Q#Q Y S H M J P M L I P P N J U Y F Q Q O O Q M S P P S Q P O$^ [ Q N O S ^ K O N S X N L O P P G Q V \ P G L L I O M X L K K F I U \ P P N S N V I N F F S P P N S S S M W H P O H U L U N R S M K P Q Q \ U X P S O K I O G(/ T U P N N$S L F M S L T T P L H J G S N C P K N W R V R P G G S M P P P O K K O X N S M L V P Q H M S T P T J N Q K L P#H U K K G Q K O F M M E K Q O O Q O Q W L I K N X R M M U L O X N H H&x S O O N S Q N Z R P F X I J R K K O O L P Q S O E R L S R I S L O P P N K U L J T M L W Q H T W U O P Q N H"~ M S Z Q P J L T M T P H Q N N T P R R M M F @ K S E @ H H P N V M H L T P K M J&q G R J T A S = N L X H O K R N R U K N C N T Z U E L Y I M R E K O S S P W S#` F L Z Q U P L P N H N J P M O L P F E S L [ Y P K O M N X V L N S G S K U C V R J Q K O M"n T O Q G I U P Q E L N U Q S Q O G P O N T S"W N H"O S P O O J J Q T J Q U R I O K K Q V R P K U N P P P O L T V P S P E J N O P J F P N P F R S U F E O U Q P L S K N M P M L M L R R R#R K H W O L K F K H L P N R J O Q X P Q P N V F M U J P I T S O O J P S O C Q N P K I N L L S&W M F L Q S M N S G L O Q R N N I R R N J U J N Q [ M X C I S V L P J S N Q H N#~ J N Q O&U P R I Y K L P F Q K N S [ P H G M T N M R E P A V O I I Q R V R K U O R M M C D C K K F Q T J D P O L T R S J O V Q K J A R J T O O P O F O J O L R K N N I Q U L D M T H J S L R Q I U Q F I V T S I G P P J Q V Q Y \ J K J T M K Z S N G H S R F L O P R O K O D U T V R J J"s N P H O N K K S U K Q X O O P J#~ L P M P Q J V H T Y J S R D U K Y X H I [ K O#v"Y N G F J G Y T O P P P V R K O N M J K U K S F J G H Q K Q M K D L U N J R I X J K L I L M P R S R N H P I N H M S P K L E X S O X V @ N"D E L J [ M V S N I Q S G G#4 P = U H M O V E N N M Q V T J V N L V P Q J V N R H N @ P N J L O N R I S L L R S R Y R T S G W G R O K Q W J U T [ P T J Q X K L S W T E O P K O P Q L K V R O O N J T S O J K S W(! L C J S O U P H M P C V P F P M R M R N M Q X Q E V K#V X G P R O L O P G K P V T N,? E Y L G H X P L M L S K H K H"n P Q K P Z P Q&A J O R J H R R Y S U U Y P S W N M P K N P M P U P M R M R P L G P Q Y O Q S F T X R N \ J E L F S D R M P F S N Q R T R M A R T U S G J Y M R K L U S [ N M G K L I V K N F O H R N Q O V Q T L M \ K T P U K S M J O T O K P N O N T H J Q R L L J"S U M P O N N J P L O L N O R G T I P K V S W G F O O T O M K O V H W K J K P D M S L Q I G O S M Z S S S M I T#R I K U Q V W M P T J(W B L P P R R W L R J O M I M T P M Y M W V J J W N M K P R R ? O N P U L R P S O M L I O L H O V M H#R S N W L M P#U G$L K Q P O#5 P K F R P N U M Q G Q O A R"~ N G K Q U K Q I M O [ N O ` M N R T N P F O Q W P J B X S W U K J L I N T I W M T D M H V P V L U Z P U T H K K M"V S N P R J Q K O L Q O H N L O Q M R K T Q G R$~ J P L N P O Q Z N N N M L W R S W L E S M Q Q ] Q N I X E P G R M N S J R N K H P N J U M U L I X G _ L"* N W T L P S K S H Q K P D I R H X V M U S K Q I M O J M G U M L O J R U T P G P K R O G W U S O E R S L Q R D N [ Q O M W I V [#; Q M N E U J N O L H O N W P T Q P U M Q,6 J P N Q S N I O Q S$Y L L M Q L O N I K F O U P P Q K W P M M W H P R Q D H L Q B#D F O O R V W T V T O E Q Y S P M N R O O J P W P N P E N P I M O M K S V T E M O J K S R P K F L H M N W O P Q I P U L F Z M O T O M R [ S L Y S U \ R H J J T I M U M O K U I V S O O K K M S Q R P P O,~"  W K N P K O O E M O J J N P P X O Q J U N F P J J R M V O K F R#A H K T U O X E J H M R M O M L M U L E J N R J P,F C G Q I X G C H L N N [ N T K J M T Q M N R N O R K T O Q S M O L I R Q N U P V U R V T V F W M S M V J&V S N N P U K T R G D X [ I F P Q X T S I T I S Q Q Q O Q F,~ S P J N"U I G T V V N R P N I G Q S U M N W I O G Q Q N T O B X T T T G K W L T R M Q M A L L I S O&y R M R R O M T I P L W P F R H O T U M Q D I L V K T N P P R R P Q S U P O K H L J H Y R Z O L X F P O N J R K#0 P E M L G L N L O O M R M F P U M S Q O O S J M N M Q K V J N Q L J Q K P K R J K O M I N L T Y P A D N P I J S T I N Q K S O G R M J @ U L G P N W L I O C Q N J [ Q M R L S Q M R U R J Y M N P H Q K L U S M K S I M G J J E N P Q O S T O L L O S Q I Q P C W N M K M M T S N P M T A#j R O R G P L I R O Q M N J P O K P U P X Q O S Q M S N R T O V L U X S N W P N N R G O L S T P V R S O N R L U L H P K W L M M P V R Q S K Q P$a N L I N S O N G H Q P M O U L N P J Q S I V T S P P P M U M L R E N K T N Q O M L O Y O M Q S P W Q V S O N K O"K R K T H P K ^ M Q O P S Z J R J R Q S N W Q R N N H R R P N L Q S P N T F D S G S L S K G N H Q Q H N Q L S M U K P M M N R S M H N R U H F S Z G Q#I X S M N I X V N L Q S W O N Q R O J P N R L O M M M Q K I R Q L J C Q M K Q V S V M U K R T O T S I M K O Q L J Q W P E K T Q N S P U R D S O S U J M M P T K O X M H F R M H Q M Q I O J$r L M F P R G L M M L O Q X V Q M M V S L S Q U L N R Y N L T"2 N Y O I M N S R$I P T S K P(  T F N Q W R E H K O P O P V L V S R V K R M G T W Q U G T P R K T L Q G E L L \ P W W R Q N U X O S J G L M D \ M&~ O R N N N R Q N T K R Y P R J P L H X R N Q O J N R O N(i V I R M Y D T M#8 H R X H M O#Z M#Z S O [ T J O K R Y R"i C O M U R P R T Q P Q O K L S S J T Q W R N N T S U N D H T L L K U R M S T M O O G T U$` U Q Y P I W R K J B Y O T N V K P O M T H H P U V K H M P T W A R W H O O R K H \ T K M U W I S H H R N I K L M M O P M D S C L T I X R V L T L P K F J P U M W O H N O M P P S M R J J P R E D W X M O Q Q R Q L J J Q R P O R O S I W V I K M K Q N J P R P Z M O S Q K Q S S I P K Z P M I N G M I S T L P O J E S R F L V U I K W I S G N P N C P J O I U R P A V M R M L N T N Q S P P P S U J S K M J Q R H J P V L G K L [ L Q J F T M V L N T N W L Q Z L V M T F J O(y Q R R J O D P J V V M N P I K L N M M X [ S N M Y Q P T M U V G P U"X J R L H K R U M K P O L I G L J J T R R X X S W O O O M P L P T V K N S R K H P S J V Q M J J J A S Y J L J N P U G X W S E P R N O P X I Q N G K [ N R R R O N P Q R V Q G P H N K R Q E S L P V F R O K M E P T W M J X R Q O N O R U O P B O J M O O R L P K O Q U U V S V V K P S I P S N U G D O T Q P U C M I M L G > I I M L T R R K Q T T Q K T V(~ I L N P K T Q K M N N M N S M L N U S M Q W F Q M K Q M O S I J Q S P K K K P W Q R W S X(  M Q J N U N T M K"M V H P O N J Q G Q H C H H S L R Q N P S R K A K X M G N H V R N R U R W O L G Z R N C R H W I J K O O T O Q R U D M S R T N L S R J N L M N N L R L J R T J C$| P H W P F J O L H T Q R O V P L J R G K$Y N R G V W L H I G R N P Q O R M P Y R T Q Q L K Q K M F S Q G N P I Q S H F Q V E D G R O S V H O S N P L X V Q T S L W U U M I T I P O J S J S N U O K M I R R D Q P F P T F S E T S K L H L R O N G L N K"P D R M [ F L S T R Q R R P Q M T N N I P K$Q J C T P N M R M N Y M X X M K Z L M K P S O T Q N N J R L K T Q N E D I J I R U&2 T M P P R M R G T T X N W N M K R Q U J F P L K V S S Q O P N N Q L J S N N L H T F X R W P L S J T M U F P P O I S N U U T I O K L M&7 L L M(~ M P O U G Q W ] J O ^ V Q(~ K L C L M R I J(  I V L P N U P C N V L I Q T W P Q J O M L [ Q O R N M O P U U R S N J K L O N N W M G P L"2 G K L I R E U S K R R U M O F R V G I K L U I K S L I V T V R M R M E U H Q U U [ A R T V M M J M V G L S P P K H T Q G T N H U S N R O O Z P R F K R J J S M V Z H G S S F J O H Q N Z K B X I P F Q X M Q K H G J N P M Q O C Q J T I T H$D S S&H N U L L R W L S N M W T P M F T&S V R V E U P I K F C H T Q R U H R L K T M X B U J Q S N Q L K Z [ Q P,% T R O(w U N U R"C O R M N Q \ K N Q O L Q H M R H K O N X U W G \ Q P Q O T E P \ R O H V S P Y M J M M U Q S X R O K O R L S N O I G J S P K M L I R G M N R N \ R M N N K O S T L L P R L L C O Q P F M S D L P J#1 I N L Q R N L P R M K M N O P V J E M N P R Q T N K A O$P O Q N L N V N K L R N N H _ O V N L P P Q L P L C J L N S B M J L Q U S O M U K S E S N K N G S J K L M U P P S Q I K K Q S S O Q P F R,. Q U F O L O S P L N J H L R K N T S P R W M T N O M Q V R G(  R"R Y P O U L R Y N K K X J M O V M&x U P I H N L M K N N M T I O G O L R O L E P#> K Z J M I T N#A V L L O K O O @ O K W N O Q K L T J D Q W M J J R T M R O X [ M R H R I R Q S$( P M O Q L R T O K S Q J S S"_ T S R N S G L W S X K L M G N P H J L O [ S M O M Q U H N Q L Q H R I G K S M Q P,  N Q J N O W R M N X P O S J N K M O S G K G N Q J Q,M [ P L F R N S Q W H M T N Q I X(8 W O H P V K S K Q(A I R N M O P P O U(R P B Q U Z I I F K N K F X H R M K W O N P Q K S N N U T N Q P R S P Q W F Q Q J P K P Q R M O L T Q T N V Y O V Q N O R J N S G Z P U Q S P N L W N Q I P W P J N X U I O N I T L U H Q J P K L L X Q W H N X U ^ L M O N M P J Q W I L M M M Q N P R R R P N P X I Z W H K N K L P V W D K F I Y W R N O K P N C S P O T W U X \ K E I O S H N P Q I S M O V N Q P Q Q J \ S P X I K O S J X \ H K J L E P [ S S U I O M J S F J H M L X P O M R O N H L R R T R M J Q O S M U U S S O W N Q I S O S M O \ I J R O R N K R L P M K I D R P M I O W R U O T R N K R O O O X U @ P K Q R P J Q J S U U J I M R U V R Y N R T D R W T J O I#3 X U R O P M S R S L R R M N J J J F J J ^ C Q R T R S S D"H Z Y R T L X N L P M J S Q Q M M N V S J O J N O H Q Y V R K P X Q T W H X H L M S O L O Y R K T M M P U N X R O U G Y Q N ] T Q W P M O O L L N G S G J R V M O P K L G N Q Q O K#: P M K Q K M F R R L Q R L S&c Q [ M Q H G P U D K P Q X M N M Y