SIMPLE  =                    T                                                  BITPIX  =                   16                                                  NAXIS   =                    2                                                  NAXIS1  =                  192                                                  NAXIS2  =                  160                                                  EXPTIME =                   60                                                  DATE-OBS= '2027-01-06T21:02:10'                                                 END                                                                                                                                                                                                                                                                                                                                                                                                                                                                                                                                                                                                                                                                                                                                                                                                                                                                                                                                                                                                                                                                                                                                                                                                                                                                                                                                                                                                                                                                                                                                                                                                                                                                                                                                                                                                                                                                                                                                                                                                                                                                                                                                                                                                                                                                                                                                                                                                              H V"c [ S U M P K G U V O O R P T T M S [ I R \ W O V K S K N I G V I L N(? I R X O J W U K I M O"m V K R Y J V T R J J R M N D R S R M U O V O F M G P M,~ O Q P I R X H R M L L H J K K W X N P E N L E O N X R X K I D O O,^ V Q F T N O Q Q S P K V L T Q M X O L C M M G P H S Q U N N J P O L O a R O ] R K Q V N M E O T J J Q F M O P M N S R J N K L I K W U H I H I T V M Q T U T U R P J K I Q S O N M D I P O U X Q G U G I V N L P S X > Q N K L I L T N Q Q X L L A V U J N Q P L K X U W V U Q K G Q Q I H M Q L R,\ J G L N K O K T P N D I L K ^ O L F K L P H X H N M N N K L T F N#S G N V H L S N Q J W R P Q K H S K V O K H U K R T P P O M R N P R M S T J U H N M M K K J K J N U W G K L J K I L U R M N M P N N M N G I R W O R S O J U L M Q K N H N O M R H K C S W M J S M L S P I H L R S G H @ M O R T G O H P#, T A L L N Q N K N M N I J L P R Y U M X K L N I(a L M L L S N H I O P P L N U L S I Q O U S J H W R Z O&~ N H N S I Q L,C T M W N J J W U W N R F U&< U O J P R S Q P I G F S J V O B O P P R Q \ W ? P P L S V \ V J M F H X V V R S T N T L V K N V(  R O N K N V V N H G H K R T L K N Q F K S K K P K O O K T S T H E ] P R P T R I O Q R R P L M P T K N Q V N Q M T H U L P O L N J Q U W S O U T G Q U M#  \ R K F U U R Z U K Q I Q L L K Q V L N G F R M M U N L S J J V P M L _ J N K P R J O O T I X Z J K Q M Q Z N M Q U M U I N M K T K H T K @ N R T O H R M I M L M Y X S R S F S I N U H S Q D Q O S X#H K O P Q J Q"  R G T M I W S ? U O R L V P U X P M O O V S M H T N P N M I"_ N L I L P B T H S U ] S P O I Q S Z N Q P Q J L M T J E P P K O W M H J K R P I S O W I R N W M H H W N Q Q S J N J Z T O O J J M L N L F U O F N R P O N N O I L W J M Q O R R J C R R S M R N P I H M U Y M P R H R N P G N X K T O V P O L G O T Q Y Q K I#T M D K U G Q U T T K L O O F V P K I K M M N J T V M W P L O&^ L M P V P Q T Y P T L X S P M [ Z J K O K T N J K R O Q M T V T L T E Q K G S Q L S T R F N P M N K R S F W R R Q L O S P N N D M Q S R I N H O P R L O O M P X P N M M I X P P U P E Q J Q N N E S G O U S H Q P L Q O M Q W J F Q M L H L K V O O S P I O O,  O X J P G T O U O L L E W Q O M J X M N H P P O P U M T J L P I O I T O P H S O Q R R G F R#2 T W N P R N \ ] [ L R I V T O P Q R Q N J N N O M V N N T S M K Z B H W C F V Q R N Q U K P Q K R C U N L G S O R K K G O H M T O A L U T M Q K N S S I O S R P M J S R F P P,  M J S P P N S O F U G M R X S G Q D O N N N J&A P G O M K F N M P Y S Q S T M P P L P R O Q R O R J N R L P N N J M V D S U R M O T O K O J&] W O M J M P C X H S N I G F H R L L N I Q L N R J M$U N G O O Q M N L(/ M L V S B Q M [ K K S N R U$R W O N U T V N S R Y J S S R R I P K S J S P N P L S J Q S P S T S O Q$i Q L J I N#7 P E O Q S O X R Q I P R ? L U O U$8 O S U I T O W O T B S J H K Q H M F N O S T K D W(~ P M S R I P F O H&m O M H K Q N M U I V L L L Q S N M H K K O K T M L L I N O H P K R O N N G T E A N P W P M U K L L J L G Q N P S T J P J T W L R I S Q P N Q P N S J R O P N M M R I O H U G U L K K O N K L P"6 Q Q O L K H S I J R I U K O(+ V R _ L R W F K U Q V Q V T K W O J H H R M G Q N J M O W G X M S L"c I M O Q M G S R R O N R K N P O U M P H K R N Q L U T U U P R J F P K G L K L O L T N L R J R Q#' P O K R E L N M R R Q N H K Y P S L U U U N G O T Q L R Q J I W M G K Q L N P K S Q L S K E U ? W D X,E N M ] R M K N P O I H G Z I P D G L O N V K H P O R P M S V X S M M X W M Q Z J N I N T O K M W M N Q L Z M T G N T O N N R G R G I Q M M Q N O N M D M [ P Q T B Y Q S Q X Q N L Q L O I P U R U N T F L H S N R R T Q J T R M P P S J H H S K N P H H M N W L N Z O R G J L Q P S I F Q X Q O D P T Q M W U W L N P V N T O D R O M I Y T H C K K K S W U Y P N H P P N O S Q M U [ Q R L J N N T Q Q R Q N R O K N U N J K R N G T N P J F S T Q H K M O N L R R N K W J U S Q L L V I H P Q V K \ K O W Z S N N S O H T N L T R S J O L U R Q U X N(d I W K K J O N O O I O M Z I L Q L P M S U J P O S I S M A E R N L N J K N P O J V Q R F J V H T M T N U P K L I G H M J P L Q P T J I K K O H D T H R T G J G Q N S J Z I G V L M S Q M M W K N L#Z$0 O"^ J U R M V H L L L R P H S K W E N L M N M Q Q S S U M A Q Q O T R"S T O&: W L S M L V Q L M I S S M S O L S J B Y V ?$X Z T H L R M W K K O Q K Q T P M Q J P F N R C Q K N K K#4$[ N M V F S M M P I M R Q O Q K R H N M W D K T M S O O S N R O O P I L M Q O P D J K M M O K T R T J Q Q K T I O R M J N T M T$S T K I R S N G M N K N T Q N R M K Q P U H N K X Q S G N S K Q M T V Q L N M J X I I ] N I P Q M U J H J N P P J X M L G L K T P T P H U N O C J S K N K L N U T K V N J M L N P T L J I Y U S P N R O Q L Q H T H"B O N _ L I T W N U O M T N T M M K R P Q M T H T K O K W Z#L N K U O T Z J J R V U Q J Q W R I Q F I P H O H W D R Q(> J O O O H Q N E S O T H K N Q U I L J L P O K I I N M K I E B U V J U&& K M J G N S O S S S G P N S G R J N M Q K N K G L I R E J L L O N N J T X K K P U M P I O M W A Q W F G K K @ N X#Y L H Q N S \ M"d Q K N P O E G W E N O N P S V F N K U M T Q N N K J Q J U Y U F L N L I N O J H R K S M W O L F R Y O O @ R J L O _ S O T R O [ J N K H S S Q I B U R U R M U O K M Q M Z C U K P M T O Y P V S U P L K T G Q S V Q M O P O J I V W R U G Q P L U U P Q U S T U L M O U N I M L O I G S R O T N U M F U M S V G N S O X V S K N S T F M L R(4 K N T V Q X N L O O R K Q J P D L S V Q K C G I O T M M N S X K N Q P U Q#G U K I I G S"N U N U P G R M O,w M T V R H P F G R K T N P L N Q E N O"< J T O H Z N Q O J I W K Q I S M W R M K M R V P P G N N G O W Q O(~ P M J N N O T S O N Q K D M K F V O G I K N S M R [ P T I R L K M K W,\ U H F M P,p N L K M O H R K G U J N R G L Z R L S M S O N C M R H O M M U S"I N Q J H T B U I U E P M K V P K T O U O O U Q T T W I Z T I V O K K H N K I N L R R L U K O W O R R O T R O U S R I Q J P Q N M E U L P I L M L K"< W A P W I L R I K O O V W Q N O E H Q A L L N L Q P S Q R H W U N Q L O R Q V R R T K D P B M N S O K M W Y W P Q S J K O M M N X N M Q S P R H N H Q T T N P U J T M Z Q U O M T L J N N N,  M O F T M P M Q U G W O @ S X N V K U X U T R K N P T M C S N I P J L U P L K U R T L R(~ M E T Y L H K V O S#J P R,@ K M V O X P G J Q T M M H Q L M R X V U R O T L T M Q M J S O P M O Q U U Q V M O Q Q L U M P I G R S M a(  Q N J G P S J S N O R N P"Q R R R Q M J W J V K \ S T O P J H S G K N R J I I P M S N P R P K W T V,: G X P R K Z U O V Q O X F N Q I U N W Q R C O G N H L T Z N R S Q L L K P [ T Z O N L M O L V O M M F C J T J I F Q J K Q L T X J P O O T S L P S L S G S U E N O T F O X Q L M I Q S J N L P N,  O I O U Y O V O,~ J P H O M N Q L N U H J P R N V P I S S O Q"j W U O I T K T Y U I I O O O H J D H R V"Y Y [ R T N Z K R R O ? O T W Q N J Q M H E M Q N"t E O [ G O R R E S Y T K K"Z T I"o U G I L J S&~ W E V N Q \ @ H L M T N M P V N P R#= P G O P X G Q T U T N L E L L W O L M N V L N D M U X J N G R J H S G U J N L R T N G S T S S O W M P L P U M L R T W E V F Y Q P T W M V D T ] V H L U J F G I H U K E Q S J O R O M R P T K G U L U S U P S M S K K T O O P E S S W N Q \ X M R S W T N X P U G Q F T H O X P X I J V X Q W R L J P V G I P V Y Q V Q R I G M Q Q G N J M Q R V N K T X S T N I S O P P M Q N M L O Q G P K N S J R Q M R T L U S V O P O L T Q O O N O G R O V M M N K L E M J O V P L S H J E M&  O S M P P J V V K C N S&l C K R R L O M H F J N U U P O T J O M S L M Q W L O V G O T Q N Q I H S P J U O > Y L P O S L P U L G K C T J M V I T R N V S P I Q X G T S W J M R W M I L [ Q G Q K U O W V K N T R K N J Y I P J S M N L N R L Q [ J P M M F I M L M W O P R K M P L R S Q R P N A S V O N N K O T I H E V Q N P O T P R O P Z N P P J O O R H S Q R L S R C S T U U Q N I G O Q K P S Y S W P S Y S J J&Z F I M,  U P&= Q N W T L ^ K"= S U E Q H O U J G K M J P$  [ Q C Q Y Q N"3,  O P I J N J X T F G I G S T K K L X J N V I W G V I I R Q G G S G L T,~ L#~ M N T L P S M T Q R Q S D S M X H N P I U L J M L R O W O S P S O Q K K V K P F N I E O M L N M N N V H M G M#8 T H N > N L P R S L U Q S H Q Q N J W H R Q Q N N#= J K O S P U Q F V M M U S Q G R Q O S O R O M K K O K H N M Y P W O M M W F X T T V K P R S R S D P S T I Q @ N S J Q O N T I K Q T P O S Q N L Q M R M Q C H O T Q L N R Q S M K R N J I T F K S T V O N I L \ S P K O N Q O N T R S G L N Q R N H R I R L P M S N S P I M W P&c M M U L I Z L N W L T N L&? J N H"F J V N H P M M N S N I,t K K H M F N S G U K ? N O R Q N T M R P X O E N O N T H K W N Q P N R H P H P S S P K O S Q U \ S T S N M X J M M R T M O L R P R M P P H M Q E P U B O Q T T Y U M W T O P J K G X P M W D R K K N O L U O R N N O M U N O T I R K L C J Z F N P K Y N G O G ^ O Q W S K M O Z K T I P M L K H N L L J B U Y N K Q S P I K"G Q G U ^ P P X K I R K I P L V Q P O"L K O P S J L O J$] Q E E S X L P R J U O U Q L P P N C P M L Q R Q O M K J R G P M M J @ L Y H O P W N P N R O O H N R J H Z W Q L P Q J"\ I I S K Q P U T J S M J Q H F I N I P N J I L Q S R H I M U I L T M"< Q N Q N H N U L P N K P M G P N E F K P K L N N M M G S T T M M M Q L P P L U P O R N T V K,~ V T O Q J > C H F K T T Q H J J P O T H O U L W C N O S P G V P O O T S R O N S D O T K Y M K L K R R J S R A P N O P Q P N P P J G T L R \ L N M D M S P N Q M R S J L Q U M O N R M O L H Q P R O K O ] N S K O P O O O P O R O R N \ O$9 L Q S Q L D ] Z Q H U S M V M M M J Q L R O F S L R,5 S K K O D S P X M N Q K K M F(K P U J K H H I M R U Q J T M K M L N D C O N N R K S S T < S R M Z K O S J M I R L P M I T N O L N P L S M T K Q O W U Q P R R O Q I S L I [ V O G R I R I I R N M U J Q H U P O H(a N P U P G T S Q K R O M L I Q P O O O R O R S U A L G L D R [ G M R P U I R K V K R S M M M R W P M J W Q J M T N Q Q T N O Q P R K K F P H O O V V R M P N Q R H N Q O W S D R Y H L M G U N O O U N N R R I N Q O P K R K S O Q O V P Z M G D P O Q T S"G M R W N Q O N Q P M F R N N N R P X J&+ O G Q K _ P J N J P N W S E E T Z S N P T F Q K N I T S T M Q V K T U L G S M G G F J S W I V U J M T G T N P U L U S L [ S @ X M X O H W T U L R L K S P S S T&~ N R V#w S M U ] D T P H P O E G O J M L N I L U T R N Q J K O R L Q J Y U X Q H H N L L L P J T U K N"\ Q B N P U U P Q K N R X R W P K U N M H J J J J O N O W V K T N M Q J R J E S G N M Q N U Q T I O K P N P H Q U S I Y V Q S V P H Q I P T O N O S K W N N R"` M I K K R S P T J S S Q S H P R R G G Q S O N J O U L Q R J Q K(~ R N F L R N S T I T Q J S N O O J E L I Q H G X O Y M G P J U Q Q P N B L T C$~ Q K I O K M N J I O G J V S U P V S R G L N J I S W N H R N Q O V S S O G O N J J I I R P J Q N M R N W L R Q R T O L P I E N R L Z"P J M L S L I O Q O K G K L O L H(u T [ T K U O B P Y N L P Q K P L K O V I U R M L P U P G N K [ L S S P O M Z W O P P P M Q L F P V I S R K R T Y E Q E J$t R M K M U M Q S O R S P G U H J X U T X K H N L V M S S R L O K O O V R M I M T V N O V P O O @ R T L R M X G O O I N P&~ L L M Q I J M P N S X I M H P R U J Q O M X P S L S G N N L O U Q R S M I J N S T P R T Q O V O J Q P K L M E B Q L P N P K#T Y Q S P T O U R H L E O T G L O U O G S K S N T T K O U O V H M U N O O E S O M U O M N R L V I H N Q H F O N Q P S"p U T T N J W \ S H A H R Y P M P J T R L F V P X N M L H(~#` L O T P U Y R K P L W T L I W Q K R S T P V J S X K S R O P H B Q T V P U P Q N X T U N M V S J O K N U H G N O G P M V M L I S Q N M M N N P U T J O N S R U O M S A T T N X N K T P W"< B W O M V O Q R Q P P U K G O W O O X R W b X H M N K H Q N S Q Q R"e T Q K O O M S Q S W K U N J P I P P S Q L P G J J U N Q L G J S L Q O P J M P Q C O O L L P P K R R L N G I D R F U S T Q H M \ Q K T H O P G T F T Q X S T E M J N K E P L Q N C K S L P R S H X S R H M T T K T V G U G M W T K R L M P U H O W I N R N O Q T H R J T Y P E O F N K Y Q"z Z O J H P I P N O H I P R O V W U R R L R B V P E U U P P F M L Q J P O B N O O Q T S W I P L P Q U K J P E P L P J I Y N D Q S L T K T O Q R S Q H X P N O L L M L J Q N M O V F N S T X R C Q W N S N S O T K I L P P I X K K N&; O P K Q Q W P K V S M Q S U I U K F U E M N J M M J K U M W M O N Q H G S K G N \(] M Q M G C U V U L K G J I K L T A K P O N R V#_ J P V T N N P K K T P V V Q L Q Q N L R \ P H W T S J J S D L R T P Q R M O U K L V P W N U S Q V L L F P J R R O K U O H N(S V S U S O I R Q X Q C P L K F L V N K N R P H E N Q Q X M O H T L N T S W I I K J J J D E P O W L O V G E#p M J S S K J X H R T O Q L \ M Q K X O F O H J N L O Q O R O L K M K N#~ M O ] P N X I Q L T R R K Q S T K P Q H Q T N S J L K T G O M M J K J T V N R S O I Q I O D O V M S N J V K I J&n R C V M T R Q R O N O J H S M O K N K L N P M L R H X R C K L N P I O W C [ O R H(F N S M R E S Y M F O L M S M S L"A ^ K L V O P K S M N P N L H M P M P T S X T P R P W J&| J W N Y Z K N K P R L V X W L Q L L F N R X B P O O L R T P R G(~ Z"> Q Z J D K Q I Q Z M L H Q L Q E M N N&< Q H L P N N P T Q L H V U D N K K M J M X L Q Q P O S J#7 Q M V V P I I S M L N#Q K Q L O V U N Q U O A [ T P P P ] Q N C I Q V P N Q O R O M R Q ^ R V W X V I Q P L A T N L W S [ J M Q N L P M M G Q P P G T S I P U W Q L N R S V"G I F T R E T J Z K R P Q ? I J I K L Q K S N V O J L K H P Q L K X H I N N Q O L R M E J Q O T S S F V N J L R R J K T G L G K R J L L K S N G U R L H N R U L P H J H L K N R Q P M T H K H G T P N O U J V F L J O O R L P J J,W Q P N O P L I Q N L N P S J"A M Q Q Q K S L R V N L N H ? O Q P I R S J O R T K P S(& U L N O I R P T V J M X P Q O X U J I M I O O T I O Q R T K S T V K L H J G K L R Q Y N L K M P Q O O S M Y P W Q J M P Q Q K M N L L M Q P I I S Q U R R I J H M P M N P L Q R K R D R L W Q Q F Q Q V S R M I U R S J P S R O Q G K N J V R V T H V N Y"O E O O N K L(f R E Q L N J Q O M T H M R F H U J N Q R P N N Q O S E P L A S M R R"@ O X Q T O Z K M J V T K L S M I O I I T G G U K L Z K F S C P K Q Q Y V O W J P#( S Q M H N T K O F O V Q R N L J K P U S I L K [ H R N J P R O S J Q N H U P M F F H S O O [ S I Q F V N N M W O M R O P V X M M Q J R P T P J E R K N R R N ? L H L K Q O O O W N M L R O P J U J K T V L J W J I L E M N X N Q R P Y N Q P I M L O W X K O J O G K S P P W L N S \ R I P H U T J C P O I W S S G E N F P V&7 H U T M K L N S K H Q R L [ E K J N H T L O P U I K S K L Z S R V L O G S U X G Q K M X T M I I R L R N M H Q J N P L O S P \ S Q N R R T L P T G T J G U I R J Q P K X S P J N R O N L R N E D R J S L M U W L Q N U S K T W O R R M O X F M P J V V U K N K N T N K K V R R O U J O T O V N P D H R T O P,X S O V J I W H K I K X L F M L T U U Q P Q N H V K O K P T I W V O T U H H I N I S H U W R T J P S O J J T R N P M U R F Q W Q L U Q#^ O T T L J R N K T S O [ V X T K O P N K T O S X S O U N I N Z R J S I C V M#  J K Q Y P M I R Q S#g O M N K T Q M M L N T P J J S L G T V O T L L H T N I Q J Q O U L L Q Q O L M N K O L O W O P L K R N K R V P G M G P T V Q G T N K P#i Q J O P K V,3 R E O N H R L P S X W K C W L S S O Q N$* Q I T Q V N I T P B X N I K S S I Q O L T P S S I J N K H K V R Q T L L K L R N W R M L R"o U H Q H O M M N Q K M F N M S U B G N F O J O Q Q I T T S S M Q O O V H K U Y O U R R Y Q N T X R P M P P L U M T K H S S N L L G T E S J P J J G R R U J S L T Q O M M S I M O E E N ^ I G N I E N P N Y L K U N X K L M Q J L I R L I [ Q K [ G S R U D K T Q G N D K O X R Q O L M I R L Q X L R O Q V Q S I L N K O K O I L Q N O I R Z R J U S K W P _ U M G Q P O O Y Q U J D O S @ K J S U M Q K R T N S R Q T K O N S X W L I P N P \ O Q P J L R N J Q K U N H L Z R U @ X P T [ P O K V K R Q L S O Q S P M N P W N P M H R M U P R O M W L P P P L S U O L K X H [ R B I U J W J Q P P O G D R P R D I K X K N U L T N S M U M J S I S U R T G U V N K N P K M T W L G J O M R P O Q O L M S = K D K N R T E K U I J T U S O Q P M I W B M O S N R M O Q I W Y Q T R H O O V R M P K M K N N U J Q M R N N M P Q W O L S L R K O M B U T T [ ? S L P G K J U N R L Q I K M Q W P I K N Y J R S I M F K Y N K G N V O I W S P R I N V I P J J J N R L Q P V P X K K W K J V N M R R M P Q H M O N D M R P P I U U K Z J U H U K I L M L Q I S N H U K R U U Q O P L K S R R V L O M Q N K O P T P"n M L N R N N L K$x H L W I K U V U P O [ P R&K K M Z O Y P C D O I O T P X K Q L L U N L L J O N J L O J N T Y H N Q H N L F I Q R Z K F Y Q O T Q I G S @ N I Q M W L P L O U", M W K V O J K M U N J I D I S Q U O G S D K G S Q S P K I N M J P P K N Q O L O H U T M O O L O O R Q S P J E W P D T N S E L P L L S L N I K S P I U M S N S S S Q C J T R N N R S V N U P P M O I K [ N S J T G X M R P O O M S K J V I Q X S J N K N V G Q O O R Z U T M O T N M R O V Q R L P J U N M D R J L K L W D P P L X N H M H Q J J K P V J [ T O T F K K G Q Z M L M J P K K M S H L K M K M S L R U O Q W V I U Q P J S Q W I U N J R Q W J K L L L V S S \ W T P Q S W L J Q W L N M M N J V O K L P P J O N N P V N S O U R @ V R Q F [ P M L M T Y R Q S S U U I N Q U O Q M L K Q I Y M Q M Q T O M Q N K X S B P I K S O S U O U R Q Q K H R J N O M R P O P O S N L P G N J P L J U L Q T [ Q L K V N L M Q L K L M W O T O M M W H M I O R J W N N T R V M Z T N Q R I @ M Q Q M L H L Y K E R P U M K P X X Q O F N N L R M J L V K U _ T M O S L M R K M M J K P N H T N M D H U I K X E V I W L M G L Q R R S G I S V P O O P N M R K O O P W T P T M P I Q L P K U W I N [ J J Z R \ R Y N L T N I T I J K T L S T T H V T E L T F I W P M G O K L I L T Q W K L M O M P S M P O L U O N Q O N Q U T K T I I M P X X I I N M M W W R L N P K R O L K G S O I M N L#} P R H K M F Q N#O M K U Q G O B J T Q V M O M M T Q R J H S Q R N P I L L J S J(g L T T Q G P J P N P Q M Y K D J K M L N D Z K Q O R N P O P I H S F Q P S K R @ Y W S N P T K M M U X B S S Q M O M N O X O R V Q H M R R P K M S R Z V X I Y R K L K U Q S Q I L N R Q W S O I L U R M V I R S Q W L R V R V G N O R T P X S T W T O H Q K R W H T S U R S O S K J I P R ^ W J M M T C M \ M O S S Q J H J K S K K Z K Q P N O \ K Z R S O M P K G N H O I K H O U U K N K K D O M Y N J M L P R N K R Q O Q F Q K J O F O T U M T Q J P R Q T Q W O W T \ Q R N R O K O L P Q L U T N L N I P P V Q O H M N O G S N O O M Z O S L Q K V P M J [ U L T R O V \ N S G K,~ Q P J K H T G N O M V V V M L O K O U Q R L W S L O ] W \ W H O N I K Q G K U O Q T Q Q P R U P Q P G I O J L G P$  Q N K L S L K V R I J M U [ P K J W L N X F P N N R I M P Y M J M I N S O O U L R U P K R W Q \ Q P T P P I O G Q T S M L O W M U S P U Q V P Y K K C T R N P Q H T E Z J M J R Z S R P T R S F Q Q R J K I M Q P T K J"@ J K P R J H S L S I J F O K O J(4 J U H U L S O E J Q S N&^ K N W T H G L C P H H U Q O P I O S G R K V G K B K W P T P Q J N I U Q Q T Q L K Y P M N S R I D J O T N V Z O M W P Q M Q T E T Q I P W L P L R J R [ P Q I K H Q O G P H S M K Q#: M Y O F L S T K K M Y O S U O U F P J X I Q G M Z D R G K N M R Y H J T X O Y X L E K U L L Q L K N G M I V L Q J E R Q V Q L O G M Z K S T L I V Q G P B Q S E#\ K O W L X U Z N L M Q S N M Q P L N J K K Y M Q N S K M O K P#O U L Z G L F O I G Q K O W F V T U V L O S K M E K T U Q T T L P V O F O N N O N L R M J K N S M R L U T K I M O B C K I P L K N L V M R R O I R K K P S N O N S P R W I M Y Z J Q M K R J G G G R O V L M M S F O T M O V M U L P Q O W G K N O L X P L U W P R N O [ S P \ R L N V K T H N N P P K K V K P X N I K K N N L M L R ? I J Q M Q O L N P R R R V H N \ U L N P L L K M L L K,  K Q O O N R N"] Q L U W K R S Q K N M U I M P I O L T K L U S S [ R Q G S S T G X E S Q P I H J P O O U L P O H M E K I I K [ S P I M D L M P R S Q W K T O V Q K K U R O O M"I L U R K L K V \ H Q V K P F I L T @ U [ K \ L L"Z U G P C N O O S O R O X W T F O R R R M P X K M K U K J V W O M J N J K E P K M T O Q Q N S U J O E M M U Y U P J R L R J N Q N M H G Q V P N M S V P#5 Q U O R Q M G M O M J L K P N [ N O S P R J O U N N H N T I J R H X P M O N C U M X O U Q Q Q M P K F N R S K Y K M U R Y I V R P M N K O L O O R M U K G J O O P I O L Q I K P N G P H V K O P O M P W L N S U N M S W V L G R M N T R M O O I K R L S V G N W \ L Q N [ O O L V P D K S M O Q O M Q K J F \ U K K L G R F S G W P Q P P H U O Q O K O M O K S O Q R O Q O X P F I P Q Q S#4 P O L M T N N G N S P T M M O Q P Q Q I N P C M V M T J X S I G Q C G N K H J Q P S \ I Q O D X U M U V L T N O O P S H M S S O J P L Q R E R G J Q S L M Z E T J W N J L R#m N Y Q E S Y G V U O P H T L M X R J L V J J P P H O Q K O M R Q L F J O X V L K R O X T G N L W V W S U T M P Q L Y H I W P N V S M O T V J P J V N R S G N R N I N S [ O S N O U Q T M N K T P S P N M Q ] V U J U Q I I P S R U K M M J Q P W Y V M Q K Q G Q N O T Q S L P N L H Q E N P T L P K K S S J O P M T V T P P K J N H N P N O V I Q J R X R N S N G Q J T O O T T R V V M F H M L I H T"+ T O S Z R N L Z S R T Z N Y L N E G P Q O R a W M T T P P L K N Q V W P R R I P E T W P W N Q Q M J S Q I V N T G Q \ T Q V M K R J F H O O R N M&~ O O R O$V U Y O I T I L Q X N J N S Q L I R L K P O K J I R Q L N N U J R O R Q I L$  J Q T S X H O V F V O S Y T O W R K Z M N L G N O I L K X O K R L Q W S M O U W O O O L Q I L M O R S H N W O S N P Q L O R R Q R P F Q L S J R K N G [ N J N O L N Q M K I O K K N T S I M S Y N W K F Q Q D K V [&  V O T U Y L O X H L M M M U P L P E L P P P T T O Q Q M T G U Y N P R K S N E U U H J O N H V#."? U P R C O N J O O O M T P Y J I L B H R T Y O L R H,  P J T N L T J J W O H U G N J P V O H L U Q S R P Q N W I P R T S P M Q O N Y N O W O J P H Q U T O F D J S R L [ C X O I P P T R I M H N J O [ Q L G N M K J Q O P T N I L O Z H Q J I S T M P L Q N J O Q D I T K T N K I L I H N L R I M N N N K M F Q K F L O I S S J S O [ V P N N T P T J S N J N H J I O Q W N S N O P T S S X I Q N R ] V U R H S Q L Q P U Q N M T O M N O X N X L K O M R S P W K K \ R X O P O O J N N O Q U N O R J J U R V M S M P J N K A L F Q J O T M X O J"B U O T F M N U N J H L P J I Q R D M P I U W U Q K K X K"9 U D M I Q I W L M O R L V V Q M U Q K L R I I P O L S M M O M I M L P O N O Q S S Q R O W R N C W H P W N G S W P H M K L P N O M Q R H O J J L R G T S N L P I J O M E M J E S L N J P L I G O Q I Q K H K Q J O R N,B V I V M O S N L K K P P Y N N P L U R Q O P M T Z L K K F L W X O M N O U N S K G L R ] L T M W Q L Q M P P$@ M D R N M Q T T J V S K K J R M R O K Y M T Q M S O N U K H J F P T T M K Q N N V Q P S M R W B I P W K R M I G G L Q O S Q N R M E K I P V L S H W U N N P W R Z G Q R R N E Q N J S L O N S Q"\ S H J H F V N R&i O P T O I N S P J W Q O N K P L L N Y J N S L N R C M N R O R(~ Y \ O O W Q V J N R O J I O O L T Y K P R N W N R N L P O T F L P N [ J K L V I P O L E J O P T X#g I M Q G L J V K N J \ M O H M M O V S M K I N X [ W N L Q T T V Q T I P L&t I O T E J O K O U M P S Q J O N T M Q K M T K K X U E Q J Q Q M R K S R N U ^ J O L K H M W L S L M Q X S O H K L H T Q O Z N M K Q Q M Q K Y V Y K N M C N Y O G M V L W D Q N T L P P K O R P N L Q I T H K V P K K M Q I P S H Z R R N U D Z O K F E V P M D L L M [ J S K L P O R N L X O V D R R M L N H P Q T O J T V Z Q N O P L Y J P N N I"g S W Y X R J W N R N G V U S F L H H L P ] S R Q N J U U R W Y W N T N O @ T N R X L K#U S L N P V O L X J T D O M [ N R O U [ U U R Q S K B S P U L G U P J P U L T V X O L F P K H N Q Q J O S R S O F T N P I S Q L ] C I N X M T S Q V O R M N L U P M P Q K M I P O L Q F O X M J R H M L O T E R O K F Q K T M Y O U K T L M Q O S K L M V P K P M N U M S S Q Q L Q J P U Q O P N P N O Q U M K R L P O K Q U R T G H E M U P R P N O F P S S S N N Z N Q M X S U O N O S M G V R R P K O P P N V K N U R I P Q U Q P M O N N J V L O L S M M M U X R Q F S V Z H L M N N U J O U O R R E H S U O N I Q U T R U J S S R Q J F O B M O O W R L P O O O N R H P N K&j V U _ K I Q R K K K R J R Y Y S O O L V M O I N G Q D I Q M I R Q K O E I S S L Q J M K K I O H H W H"> Q X S R V P V J J P N K T N P H Q H M P M L S V K M Q S K P R > N P K M H P S R J M K O J S L M Y O T S F K M U M M K O S Q H J K T K M I R N O M Q O S O I K Q E R L L H N M H M P M C L E M E Y R I R Q V S V K Y T H K,  S T K M M O"G K W X U C I R A Q W J U I M P R Q K O U V#A P L G N M Q M P U O N G K Q M V R M J Q R O N H T S J R O R O I N G N O E#6 E P M N K Y T Q L K P K Z M G Q N N M C L ? J Q T O Q Q E S L S D M I R > M P N G L R O N N N K T L Q I Q F R"N V S O J S P X I V U Q Q R Q J M Q R L S I N X N F Q O P O T S J Z R R I E R H B J Z P O M M O T R J J G Q K V R I U S L P F U F R L K S O P L J K P H S Q K O W S V J Q V S M G X N K S N K T S H G Q S O K K O L X R Q L Q R T Q O J K N R U H O Z N P L E H S T K R S M M I Y T I P R O W R S T N P W N G F S X O S O S T K O P W S K N P O X L Y S O O P N K O N N P N P Q T F I E S H T S E E S R(  T S O I L [ P M [,& M [ R S M J L W Q O U R Q M S R M T O P N N T K F L N S K U G M H V R R"~ S G U L Q O Q H I H S T M H H I O Q N Q K J T G L Q I M T W P L N L S E O O V K Q X I V P K M U F Z Q L G O D M M S,  M K P S K J I K W Q M P T J \ N M N S U M P J H Q Q P N L R U T W K P U H P Q M J P J J W V T Q G W S Q O O N W M N M D N S&G N M R T S H N K O O U U#5 Q T Q U I O N N E T V R M R N N M H K Q R P I Y \ Z H E T \ N J O I W P J J M N L K [ R P P T O Q M M P M I K Q U N C D R W C O N M P Q X N U J Z N L P N I F I R P W I M O S J S N S X R O Q U U L Z H F"? P M L P Q M G G V S D Q N S J E P J Q S P Q Q Y V L P Q L N K O L V P P \ Q G H Z T M U K P I L P O T H N P M J V R R S S N O N P O Q Q P H Q S N P L K J J N M I K G P O Q J G R [ E B P U [ P H J L G"R U L Q K O K I L T S U D R P S O T H V R J L N ] R Q L S U W P M N V T Q P L Q R P X F E R K J W U M M O L R O J Q N H Q H I N Q O V H R J W X M M M Q T U S J T M K M I U P O N P K R N M C R I K U G Y Y J O M S K @ S ^ O J M I N K K T S R R O R Y K R P R L I O K S Q X P K H N F Q S D R H L Q W T N O Q N P M L M E N Q T I K M O P H I N F T M V O K R M O V T O J X P S S E K M M Q N M J O L L K T V P M(  N J"p E P N S M J K V R K"f S X H M P T N R G Q L T S N S M L L G M Q Q T N Q Q G P L M S J O T O G J D S P T U Q R O T Q R E L O T N O E R V Q L M N K O I K R T T T I O H N P J M V C T U N W Q U M K Q N U T"_ J M Q L P S N U K G N Y L R M O R L S P"4 O M M I O M X N V H I K G J M Q J U L U R Y Q M E O T K Q T M K Q U U R Y T F P N P J J T T T S E H V N O X S O P Q Q P N L H Q M O J M L T N J R T O U S L I V Q T D#J N&1 M W M I M N G O ^ I V L X V T K J P L Z R R M N O M V T P O O R P U S I N Q S N K W M M X M M K Z M K U P Q P O O Q U M R H ^ U G P O N N P K O X O M O L P O P G V,~ S F X S I T L W T Z K F Z S K I Z O U S M V M R Q N N Q J L I"O O R H Q Q J V E P K M Q D I J M I L Z G O U R J I G O > Q O V T L S P I F J X O I M Q F N S L S R S O M V Q T Q D N I P O"< X K K N U Q U V G O R K S P [ T P H K H V S G E N S L O H E M P T P L V N F T N Q N P Y O Q T S C S I M S K [ O P H U J O Q I S S F P U O"Q N D I O V L P K Q G K T P K T U P U H P U H Q U G W V G L O Y R Q S N B O R M M J P W N O J Q L P T U O N K Q K M M L N K R G T H H R P G L J Q R J J M N M N W U M E J P T T W U Q T M E S T L G,i T F I L R P M M S H N J U A"P L M U Y M M O P J W M S H L Y J Q L L I Q K K I R S D N Y V I P [ Q M O J K ] O U P G J P N R N M P V N I X Q Q Q L M N X S T P S P N O X J I Y S O R ` M I N K N P P M Q K"F X ] J I G R Q _ T U J K U V O L N O M L M M N L Q N N N R S D O O J E C W O M P Q C Z J Q U O Q P O G K E N T U K L T P F V P G K H R O Q J K P U X T J O S J P S H K C O I R J S K T K S P H U X V D U O F J R P R Y T M K V H T Q L G K L U W L W Q S J K M M P P H D I N J M T R R M L O T M R S N N N O O R O V M M Q O N I J L(@ N Z W T J H M R R G J O K P O O Z S F M O S M J Z R F K M P R O L O M S Q S Q O U L H K M M O T U Q S N L P S O I O K E V K N M B P L L M Q O M V J P I S P H N M U R P Q S F R R M R B S @ ^ F S S F N G J P Q P V O M T R O U O O S N H Q J R U H M W O W R O Q Q G F G I K V K H K P K T R Q N Y O M N K O N C F O L U I W R N T Q Q W R Y M T B Q"n R T J W J S P N N H U O R P R W I K R M P F K O K T J L V K P T I R O O Q V S H S O J O O R R J U G O R L P P I L M U R O L U K U O K O O L M R M G T R(< K O G W P G T V L S P F Q Q W K R T N Q V V M P G O S O Q U N O T [ Q L Y N Q M O J V F L M Q H [ S T M V K Q U M V P S L P Z P T T M T J T Q J K W P Z T \ M T N J U I Y I Q U M L L K M Q L O Q S L N P L N N H J Q L S K G L S N N H N I V L F K K R M W V I H N X I V K M L S K I L T Q R Q Y V D Q S H L N N M I E H R H S L W P Q N M U W Q N G N Q H N K S [ S Q R U M T K V K P Q M Q N R O I L K G T V G X J N O ^ U R S T P R M T M L E Q @ I J W P T R L Y R O Y F J T R P Q U N R I V O L P P L N Q N P M M M G R L Q V N R P J P L Q N K O N F I H J L S L O O G M K P G S T T K R S K W M L U U G S N R P S M K L W J N O Q K O O G X S O P V V O X G P R F N S P X O V U K I R X Q P Q T J U Y K Y P S L P T Q R T O O J N L T F L J L N L F R Q P T P K N T X U K S S K U L L @ R P W Q X O Q X Q F V R D S V ] W H O J M K F M T L T H R L N I N P Y W S Q Q F Q N Q U Q O G P R ` O M Z E P K R I M O R Q P X [ H N N T D S I Q L M X N L J Q G N E M H O F L H S Q R J V Q L J K M L R S J N P M T N D W J O Q K L L L P E F N P P Q M Q P U M Y F O L L R Q P Q R N I F O N P H L S S M P S Q N V V N K U P Y"^ M O N R Y N R S L L O C H M W N G T R O M O J L I H Q N W Q M P C N I M M S P U S"[ J P V W R S O X E F \ J T K R K K M S J Q M O T M Q M M J P R P M @ M T O L K Q R @ R R H J Q K I N W S J N L Q W U N K C O @ P R K J A M N M L W W I Q S V R S W Q _ N Z N R O J M O O Q G J H J V R O U R R G X J M R M D U K [ O W N R I S Q C I O N V N L H Q K S O P L Q P P O S P L U N Q T L P Q O J T O N S V N N P U K M T S L N O O J N R N J L L Y E I R O O K P Q W Q J T G N G O D L P M S T H U P N J P P S P T G R J X B N R R S M I T I O N J M&f O M N R G J Y P K D P L$' L V P V W [ O S M O P P V E X I N Q T N T U G K Q K I L O O Q X J M S E C G M P T I T F N H T E P O R P S R G L S W G J P G J W Q K O S M L P M S S(e T O H P M E N U S O M$W L R J J R I V W S Z Q M N V S Q M E T S J X K I H F D I N N U K#b Q S I I L U H T N P G R O L O L I Q O R S Q V L I K S L Q Q S P E E M R K O O H S U P S K Q S G R N O H U J U H R$) N L T I O R I N P V K D"a F P P L P O R U O S Q M N R U O K N U M R Q M R R K O O M Q G G M M Q G L J T P R T U P \ R Q M M K A J V N T K R Q S J J S G I N M$h Q V J P P T Q L V R X R R F Q O Y V O J O G O N Q S R K Q P H Q S"O L P R M K T Q F K Q S M L T W O U T K J Q L P T S N S V J M L V M R P D Y N L U Z P Q O$8 R K I O J K I G L T M I S F S O P I F W K K T Y L M N Q T F M O O P M R O T G O S S W O R P N L Q K U O N O Q S M Q R D M Q P P M L W Q S G P M X O T J F Q S I E L R P M V L N U N J I V K U W T P T K O G I \ F M Y K U M L \ L R S J V L T N O N M M V X U M R T G R N P L I F M G O E V L R H U P Q N U M F R V J X H H Q O S J,~ C K R W N I Q W M P S L M L N G S K G N K M E O N R M U Q P N N R L Q J O L P L R H S P R Q M W I Q L K N Z B R K O _ O N O N N M O K K O N M O O J L U T H R U T ] N U I S N F L C T P V X E L P T H R L O P K T Q Y X L G Z O P P J Q U M K Q S H L O T J O P T R K U U S S J T O V O P M L R K N N L X P O J K S H U Q Q R V G W K U M K \ S F Q S G Q V G L J K N N K N N N P S M K C M R T K O H J N O R S R S N T P U J X M T M M O R L Q K N K L Z O U I P S M T L N O V Q V P K Y Q M N N O N V U O W T L S N V N S N M M U R J Q J ^ T L T K G Q N M U O U Q P H I F M X R M T ] P J L J H M R$M S R P S J R T S P P U K V [ I N N I Q V A P P V T J S N H T O Q O N O M F M K S P I M U O X W Q S S L N X R V O L N M W H Q P M P G W D K P O H R K E W U U M T R N W G G I X M Q O P R P S X J S O S R H J Q Q Q K R W Q X Q W A P T T J I P L J C O O M T O R Q S U T I V S T N U M S J Y E H O I L P O T M M U V(; S G K P M F J U O R J Q S X W V L G N N [ L E O S K B T O X K J S T G S U F T J O S M N S Q L P P L N J L I P Y L Z T L S N O O H Z O R L E C Z N O D T M,X Q J O J K W I S @ M S J L \ W I U H G T M J O M L T R P R N H N O Q Q O S M M R U S M S F K O P L L O"G I S U R G R S ^ R R T P K R Z S O R O S S R N N M L J Q N"Q K Y K K P N V M R M S I X T O R U P J Q E M N G K L U K P T K P I J I J Q K N J Y N R K O F O M J Q Q K W D L H W I H M K O K G Q R L S O T F J R W P W S V T N I M O K N E Q T N P G N L I U U O P B K L Q O G W K V M N I K S I L J I W N L O M O H N O O N H K R R N Q Q U G F O M X O V O Q O O P U P I O X&  O X E N R H O J K I P R U O N L M J O O O R M M N M A M S P [ M N P R H K U P H N Q O N O J \ J K Q I S P P J K R K T R N P I R S E S N M K M L P V W V F P U S P N Q Q S O V K M M Q P M R R L G L N S H D P O N R K T M U Q Z K F N G M N L O Y R T V H Q J J O M L M R J G X O L T J V K K O P U M U Q U ? M Q U#* G E L J J S R U E M K R K W O I(O S N T P P U O T R S G P T K H D I Z L P P J O K T S(~ L J U P O K P O Q N T I K F X J K U R M O Q S K V I S _ R I T O M I [ M M N L W X M R N T O Q P A P D O N S I Q K K T I K S N [ I$~ P Q T N F K K M H L Q P P X Q W Y F E L F Y R S J O O U S T Z T J W B Q M O [ P P Q G P P O J I S U L N T R M W \ Q K D D I L P T C O U N N X K O T \ P V T P N W O J L M J M V O Q R S U S E L P U Z I I Q Q M K N M M T W"[ W R M K O P G R M K P P N U J I R N T P Q P [ L E Y S Q Q M O N P P L J T S S O L P N V O Z K P N R U L N C O U D M O U X N U Q H W K H U U Q L K F U I I Q H J J R Q W L R P O I N N R R J K N K K O V L X N P N B W Q C R L L Q P K P H S P H O V I R U T O O H L C J Q N I ] H P P B K L X L J O W S L K S I K U M S N M H I Q P O Q I#N X K D M J P L M V J E L I K T P R O T I R M G R [ J V I E O L R P V T H R Q V I I M R U O P M T Q L P E P Q K P S T G M N P P O P H S L Q K Q N O O M K N S W Q W P F U P G G O O K L J F L O Q J M V I D J R T N P L J Q I Y X R M L G I Y D Q M O V Q N J G I I W L R O _ T N O P R Q R E T O L J T L S D O F W N O O V E W N M T P T O P X J M E K N M P Q Q S P N L M J Q W H L L R M N P V S#2 Q M O P I S M U H K U R N O F T L R P L J S S Q U S L N K T P O U"N N R N S J P F Q L V K I R M N F M T P T N H P T H P Q T H M H O Q P T P P S U P P K P N H W P I L R T Q X R R O T Q G O R K N U T T R W R U L J Y _ U M Y T Z S X J Q O T U I I M O V K N G R V G K K N Q S P Y L J#S M W R S N J V X W P T N M L L M Q Q G K T L I Q O L W Q F N Q H G V T P P W O G B S G N L L D O S W N L O W T J Q R W H \ K T U O O T ? C M M N I R P L U K M N L N Q P V M P L O G J S J M W I T P M F N M M T T X P Q K V J K O V M N R T R Q X R J T O Q K J Y W N T R T K R I L N L P K Y L M T R H U C N O R Q F J G ` M R N K H K R J T N P P U W R Q R J J S U J R G G M S F U J V I P P Q G K I W L O T N O Y N L R N [ L R X O N J O C I U E Q P M U L M O P N I L P S H P U T Q Q P L R Y K S R V I T K T X T N K T K Y N O K P F T K S \ N J W S O N L T L O K N V Q S U T O J P D X Z I L L U L L P M W N Q R O R W H U Q Q L U N H I J O P R U P J L N P V M G N S M N H W T N J S T W O Q R [ P S N P K Y L Q X W P P K X U R E H K T N R T P O N T P N V L H M X O U U S P H Q M M P N L L L H I S Q N K N R P O E K T X T O P W T G Q Z D O T Y P N O J R N,~ O D Q L R L I K H D G O M R R,  O I L I S Q I L K T P P S K"H R S N W M Q N L B E J O G N L O L F S O M O D O P Q R M Q H G L O P S H X S L P I G M R R M P P S S R N S N Q S I H R O N K Q O O V M J V N J R L M R J V Q M K M P I R T Q F M G X,  P F U R M I H Q L N L T M K O O Q J S L V T K U B W R I P O L R N O J T F P O H U D T O O H N W M J Q I M G R S J H T P V V O R V S R Q Q N E F N S W U N R L H R S S J O K V V U I O Q Q N R H E#R L Q R T P T J L R N R M P N D W S P J T Y Q P R$Q Q F U J N K T P Q J J J N P N L O H O \ X I K Q M I N X N U P Q M J Q G Q I Q S H U U U O M Q O T D G F O T V R H K J O X W Q Q L P Q K K O K K N C L V J F P N P A N O Q Q U L I P M U S H J H P J J N V R I N G S V L M O N P L M L P O O O V U P K O R R ^ N O M P J J N R O V R#^ R N F U H N T U M T I S K O K H N W R V Q H Q M R N J O J P Q L L L S O O T N T I K T L Q V J O J T W O#> M S F M M N P L N H P M N U V I H W V M L Q J I M S L J I K H F K N U Q S Q P C N M J J R O U L O S R J W E P L G O G K J M L J L O S Q I P P O L L S M K H N O O S M M Y Y S N K K N L Q R C R G P Q O K F M M P X V Q M N N F N Q H Q I P J F Q#s O I Q M L R P F R M V R W N V Q Q R J M K Q N Q W P P Q S O K N N T J J M T M Q T M P K P W P Q R K H O J O O O L Q I O L O R J R P P N O N S S D P M Q R P M N J J N J R W O L Q J O N K J M O W P Q L P U M H W X G M T I J K L R S X J I L Q L S K K L U X T M W S R O G Q L R M M K T N R N B K N F T O J O P R U S P Y W J R M L Q P N I K K G Q S O R J K G P F Y S R G Q K J O I N T M N [ M O M N O M N R A Q T R N"  S O#g L L Q J O P N J J M S R Q O M G H P R G M N W K Q H F T M M Q H F P I L M G U J P T L K T P J M Q O H U L I H P M P Q T N W R R N O M R O N S O P N J R H X R M H R N S M P I L S W N S P O(C H O N T R B(H U G L H N M R U O S S Q G Q L E M Q M N I L P D S O J P Q T K L M J M X R [ Q L O N M L E O T R T X N J J I O U S M S O O U O P J I J Q O G R U Q K Q H S N S A M U D Y U M L C V H Q G L I H M N N Q O T P Q P B O T P I S O Q T P S N U P L S @ O Q W"Q R Q O L N G Q F O P L P G P U O O M P P J W P P E I O T N Q T O R U P P N W W I V M N Q N U Q Y S W T P Y P P W C W W S K K R H J X J R L L L R H U L X J D X O U F Q Q G R T J N P R N L P R M Q Y J O O M Q T M N M K L F J I N J W O I H U L Q H O R T L N U S O L N N O P J M S S X R Y R Y O T K P P K O L Q F U V P M U ` L L R I G W K M R U"D P M F N Q S I P O R I Q N Q N J O Q Q K J T T J W L U G Q S S N I R V O K P R I M J H I S Q O R P Y U O Q K P K R M O T R,  N V S F G Z X S K Q N O V J N R T Q @ R R P S L M M S K Q N L I E R L U K J J P M S J K O V,V V L U T J R J P Q T T X J J P K O W M K X A O N F$) S P S G I O G"C O N L U F W N Z N N P M U N T O U M$A [ L O U T K Q O M I M X L H I L J Q G N W T N I Y N P S P Z O U O F Q Z O M Q F R Q R T Q F L Q A Q S U Q N G L H G K L N F N P X X J M F O H R P M Q N L M O U S L L M W M Q G X S R R T J V J O X N P,  Q Q L L L K W D M O S T T Q L M N O H I D N J B W T H D N P G G L S L [ L K M U I Q M N M P R L Q T Q I L R F T V I H P O O O U U T O D S X Q O X O N O N N O S K N Q S N O R H S ? L B M H P K&p U,7 P K T X Q S O T V N [ X I Q L O J S M N(l Q L S J H M H T J U O B I S L K V P Q O P G U P K H H M O R,~ E N Y K M O G L L M N Y T I N M Z Q U X S"Y V R E N K L J N O P J L Q F V N X F T P R O S I L W Q C T O I M T I P K J R R W Q R L S Q J S N O P T N P R N X N K G N M I G X V N T X K M I T T L U L T M N Q U S X R S H O S Q K V O M I H S F M J J P G R R I O J K R J Q K S J N L L O P M U L S M S P N M R N M P Q&S W R F O N S Q M P M Q Q D V P T Q M O O U P O P L C S D J F N U M Z L T U M H G R M S P D J R N R U N I N H U J M#5 I G H K M P L T T". K Q N W K R N X N J K Q S W F E Q N T J X S G R H X G R W T N M N S G Q K L N O Q I P M R M O Z K K O M F L X M V Q D K K J O Q G P V J R L T S T G I O P P O J P W O I H K O K U S Q P Q U Y L M R U Q O U X O F D M R T J H N O R W O G P F [ R S"P W L T H L G L Q T L R L O S R W Q H M U K I V Y N P R O N L Q Q T P M T W V M P J N P R V M T U T J V S P I K T P O F M Q L M L V K N O J J S G Q P V K H O [ N R S O R W P P U H N H N O P K O H O O K S N T V N I U J R P U [ S T P F U M S K,  O$K G I T Q L J S M R Q T S Q P Q J N N V S I L R P W S L T T Z P T T E Q J R W R P b S S [ T E"D U U N S W J T Q J K(0 R O I P F E M P L N U K H T R N K U J V O Q N L M O H M X M J G N T M L O S O Q S L O M U J T I Q T S O R J M I Y T L L#3#J R O V U J J J W Q F M J M J I Q"T Q L L J O E W V J W L M O J R D L M L N L P P M N K F H N H N S J I H O Q N P S R Q S S X R N Q N U H S F R H I O N Q P L T L G Q R O O V P#h M O Y L S R D M P O E T U U O$  I V N K Q W S O O U N T Q M S K O H N U U J S E D O O T M L G F Q M L Q I N W D V V P B T O O I ^ E Q V U T S N I K W I U O S R R M L N Q O E G N K S J H N [ P V T O N P R L O M P O L J O E U L Q N Q J O M K L V U R M N L P P I H E H K E L Q O S I P P D N U N O Q W M H U K L Q N,~ V X W S J N S H N K L J N G S D Q M S P T R S N S K R O P R U > Q I O R O V N L U Y S N T O P \ T Q K U L Z G L S U O M I O V M M O L P R O O J Q M U O T V P R D H N P W O T \ N L P M H K Y M V U F O Q Q G J Q N J K F J I Q > K O E O \ T N X S R L M T K J I R S R U I E J P J V J J F P F R X I J P L X R N Q U I L I E Z M S P O T K E N K T P P V N T R U B S Q S R K H S O R P R U L L U U N H P N T Z Q M L M T I W L V N Q Q V R K L J P U Q T L Q R S L L X K Q L S I T H K K T E"b S J P P P X V F N V R L T M L F L R I J R U N S U S R R P Q L K I K R H U G V M R&a R Q Q M T O Q N T Y R M R Q P U T R O R N Y N V P#  R Q O M S R [ H O N S K O F R R R L Q I V I K T S J R N O O O T M I Q H E L O M T L T N L W K Q C$] U M N V W L U L R E O K O N Q W O T S S H L L W T M$~ P P R U O O C K T I P T O I N U J S J J Q O K X V L Q O F F Y V L R P N J E Z P#R J M P R O P Q V O T Q P R T M P J Y T G N H Y R Z L J P M I M T S N W G G R R M K K M G P O Q H T P K S P M Y G R T U R W T N W Q K P K K R Q N P J M T N P H K Q I,D T I K X D Q T R T B J O R I I I Q U M P P R K P L P N D K O N H M U M R P U S R R J M P P X U I L R H \ H O M T K,x O K L O R#| K P [ R G V Q M G L V V K M S T R E R L Q R(a Y T O E L L P Y R V K L P R J Q V J R Q Q M N E L K N O H J J P R T P P Q N Z O Q T Q R O L N R P S U T J P S F S I M P U U T N R P J R U P Z P R I U I O J D H N [ K R L S K U U G T E G T Y P S M H M Q L M D Z G O P H O P Q W R N S H G M R L Q L K M R V M K L V I Q M [ Q Q G I N G R O I X K O N P M J Q N I Q V P O P L L Q F O L P M I S T T V E V O P O L I M G X&: T P K S K L V W Q P W Q I L S H G N O M S P V L H L M K O L J J T Q V V J M J U C Q K K N K O M J T M H H X I M O S R J H O K L P N O I H W,+ H$* Q G T X Q P M M S K R O L O L,  K S D L Q O J L T F K O Z S D G S J P S R J O M G O Q R K P P Q H I J O G K Z O O R V T M K U L L V N M I H S P S R N U Q T T Y P L U Q N R M H ^ O U N A N Q K U N I R M P T K M T R R P N O O H J M P I O E G I I K G M K D J S P F S I N W U H S E R V R R U L \ M V G M R Q$  L N H U R @ N X S N P T O R L P D R M M F M S I O P O L L M M Q M L P K O L M J L Q H E O P Q S$# S G L M O Q E G P P A I U V R U ] L S G T W I N O O K N&  L U E N I R Q O S X Q W J M M O G M S K J U O H D I N G L F P H T T V S M S N O J L T I F P Q K N Q N \ K K T R N N I Z Z Z P T J N R F W P [ U M P R N R E T N R"_ N R R Q B P N R J M U L J M Q H K J O I O N R B T P K O G T R Q N K Q Q Y U J N P S L E U S G P P E W I I R M R M Y U P R W M U K T X [ U O K S M K R O O Q T R E A O Q X R F J P W X S K O V P(z M S O W N Y W O M M J O P S M J G S D M O P S J R T W M Q K J J R T I V V K L R L N F V I P L R C L I R N N O N O P T R R U N T S M H X W O K Q Q G P U ? Q L N Q P E S O U Q N M R ] K L Q Y N V S O P O T H C O N G T T P M I M L V J Q @ M R M P T T L H K J P U Q I M V Q O I S V P Q H V Q T L J U R V M I N K I M U N O W K P E K N N P M T P R U K L R S Q N H ^ I C R L U W S R#! O Y T M V Q P N S Q H V T K N E K S M Q M R Q P H R P J K L Q W O M T L B U V R K O J G V W Q J J O#: P R I P O I P L M W N H J U O Q J M R M E [ M N Q J T S I O X F P M V V R Q J T M S L G K J Q Z L T H O K N N T L H O R M X G T S K M L L X Y N N N R L J J Q L K O I T K L L Q K J H R L J R P Q N P O M M E L Q M E T K R M U T Q N N O Q L U N"4 S R X S U U J C T Q O ] L L P W S R B P P N J V Z#I G N K N P X O K M M U E Y O T P Z L B V H L N J D D R O V Q R R S K Q K Q S P M K M M P T M X M S R M I L Q J L L J F V N U T G L P R P G O F N L N L K N Q U N [ Y I S N E S S N S G W R M V T N W H L M S N N T S U T Q G Q J Q K K M T N M M J U J T K I K L I K O X V O Q O M N K O U U I F M W S T S X W N J O L I H R V Q N O Q M Q M L Q U N R N R G J S S M K W M K R P P N W U M N($ T(& P N W V O U \ O W R K Q N J M R J I M O W O X K O K G T M G Q I F U M F C N K S S M S U Q J Q P O V N R O N H M K S I P L Q F N G P K N M R S J K N L L I K R U S I K K H J O S K(m Q S R Q R L K U Q Q X L G R S [ M S P M M R U Y S W Q N K Q N Q J Q M P M S J [ P H S O I V S P W L P N S V Z H [ Q O Q O I M H D O S J U I Y L K A J O Q T O I T S Q R K M Q P K Q Q N W O O S J I Q O,~ O T M T S R O S K N O S R M V L N L P Q O P L L Q L Z N O X P X J W T H F S S Q R O N Q P Q M N V O G N D N Q P Q _ O W M N T M R O Q F R J O W M K M T J H M W U M T P M H V O O S E V R Y F T P J L N S M N M M Q M S K T P K R S M U#Y L V P S K N N P P M L Q W E Q J J W N M R P N N H R M Q W K K P S S P N S S N N U R N Q L G P M K N J F O V R I G R P R O M M#K N O M M O Q W I G O W J U T N N J M R P R M U J Q F S G K I O S P P X J T R R L S X M T T C S U R I L Q N W N F M L F N Q M J R L W N M P U M Q M M M V J N U P J O N O O M M Q N G S P O W X O K I P Z I N M K J M N K P P O U M M L L S F L K N R G P L R U L W R N V O M N R S X M M E Q Q O R U M O Q K T O S K H J N T C K E L K P H N G H F V W N S L U U M N Q V R V N V O I F P Q P T V N W J#Z V D Q X K N M J O K T K Q N N H U H F M J K R U S I H P K Q I O V G P J N M J J O Q S L M V J J Q I N G N O R Q N L M N P P V U G Q R B S G B N O H N O R T R J J K P L O P I V L R M J N Q P W T M L T P P K O T I M N I N L R O M C I V O E R M T L O N S P S K V F O R P R S M N T O G N O I Q N K S V L M R T N N K P P K S S Y F S Q J R H U P W,~ U K Q N S O L R V I J$F L J S P M P I S M U I L P W U U P W U V O V M Z S M I N O Q K T M S E L S N O W H P O M S N S D L P T L L S L P @ O M S U M L R,% N R D H T R Q Q Q K R R R R U U P D Q I X B R O N O G P G F H Q O R R F V$* M M P N O I P J J P O F M R R F X I F O P G U J S L O L X Z O P U S R Q O S Q K L O C O J K Q I Q P N Q N M S R H I X T O Q G M D O S O W S U T S S P K D(N#Y M N O R"; S I T Q D Q L N O G N Y R U L U L J Z Q L L J T M L P O P Q T O G D U M U Q Y W V H S K T K S L R O C S T G R Q R T"_ E G V O S G O U S O K S P U W W T R J S Q N U H Q K Q R N P J I G N M N H U P R K S Q H T S S T T L P L J G E M Q Q M L W Q K P O N E Q [ T Q M G M T O L K W W K P M V L L E(  N Q S K S S V P N K N G K M J K M N P I S O Q J V N P K M M V T T P R O T Q G M G J S O W U N Q O P R P O Q U Z I P O X H M U P N R N M Q E N Q N Q I O N W R R P N L I H G J K K Q J S S Q K P I N K R T T#g R K S S P R N P Q K M Y B O Q R D O L K N Q U [ S U C Q R L L J O R J V Q H O J K Q W R K Y,J Q T R J M P R L I U N P H M S K S R R R O Z I H J O K M R S R J R R N Q Z O U @ J T B N S K K R T N Q Q Y H W K R T V J K U M Q Q O S K K N S M S"s M I X G K D O U R G R S J J K P Q M J P O P Q Q K P I N T O X U R S P M N L F Q F V S M V R M R W O N M J N W O P P M T T J S L O S O Q O U N K Q J J W P M M M X T W D J K S Z I P Q U Q K K R P Y P Z Q C N V K O P Z R P V Q T L ? V M P S G M L N Q Q P L K J L Q Y I N P M O L P L P K P R M G N J Q P S H O K M H V P R J Q S O N T O P I F R O Z R V J X S O R I J K O O M V R Q P N I V Z Q L I U Z I E R Q J R Q T P Q V Q N H _ N V R O V J H M O R O&n#6 H L O L R P P G R V C G F K O R S K Q L U V S H L X N M Q S G Y H R U P W N L L L P S N E P O S L P N Z N T Q K L P J U J Q J M M P Q M K U X L T L S U N T D N R(  Q X M T P O P O I G R H J Z T N O M O J U K T Q P S M O H V F K N I R P,~ R P N J R&V K R Q Z U O H O P L S W J R N U E [ P V M M P M Y T J X W R M M V T Q L N O T N X K N X R L M N X P W M P N L K O M I P G S O P I O Q U#E O S M Q O D I S M M V T T ? M N I Q O P U K O T S P V N S W S J W K N W F Q L R B R P J L S K Q U P K X U N X T J G H O P M W L K O X M T T H P W K E K I M J R K S U P I D N S N T O P P J M T [ K P K G S I K E H U R T N O T O P O J Q M G I S N R O L I O T N P U O L J O O K L Y R N M O O J O K L R Q T T Q K S L F L S S Y E T O H V S O E I J T N N J"  F S I H T O R L U R N K R K T P X G I O O Y O O L Q J T O Z W V R J T P Q W U C H Q J Q Q J O K M Z = O V Q S N U O Y S T V R V X S U X P L J T K P M O O T M P N N P P L O I L H Q J N I L R N M M R P R M M P K O H I T O T Q P S I S N I N V J K H O R M E O L G J K Z Q Q F M N Y M T O N U M O V T O Y N M Q X W U M S P Q M L I T P Y M M F J I O Q R N E#5 Q H Z D P R M V P K O L U Q H Q M L H P L W T S O R Q R U N V E T L X P U W J#~ K T L E R S M K M [ N M R N T P P X S P M O O V C X M L [ O I F ^ N P R I T M L K N A Q P N X W Q P L I G T L H W R U N H S H U I P T Q M Q S M L L O S F N M I F J N R Q O P P K Q ^ O M I N V O M J C N S Y S E K K K N R V E L Z P K Q P G N M H K I S T P Q U O S V M P O U H T M O R R N M U F V L P O N H Q L L T Q O N P P K S H X P I K N L P P H Q P S P V M Z Y R F S U H H Q X S M M E I R O G X N P J X K F I K C L Q H R O T L T H J G S L \ Q U P X Q N W P K P T N T P ] K O N K N M M N Q M R M H S ^ M R T L U U K L W N Q L J K W P R O E N O P K K V D P J P G S T F W U O O M S D J N F H L R F O L R T Q S G N H S N L K Q G N R Q Q J U V R G K M R R H L T M M S P R O S M O S N H T X V O O R G K P L M O R Q R U W R O H J F S S M M M R P U K K O U M N,h N N N T L M M P Q R P F D L L M S M K S P G O M J J V U R Q S Q K K I I Y J N S H O O J N N N L O J O Y Q M P N O K P R N T Y U G N L D P L S M U Z U R T L V K J H T ] T T S I P G R J M D T Q Q O P Q P I C G M N J N Q"a Q O K S K K H M Q O M R N L N K Q N S O V ^ L L M R U L I K I"I P J Q#n R U P K L R N J W Q M I O R K P M H L @ L I M R L L P M O P M Y O U V D J P O R U N U Z F S P R S K Q O Q T I R Q W R U Q R O L R Q Q M I J I O G P N P Q N F M L E G I R K R L P S I M P U I Z O F R N Q W O H X J L Z V M U N Q U P K T M P L S D O O Y N L G U O O U I U M U N X O N O Z P L S M Q T K L T O J Q R V M M [ O R M B T P O K O X O I Y J T O L N R N J U Q K S _ V L J O K G N N M O T O K S M L M F B R G M T K L T U U E L S M P M Y L J K J O S R O O T O V L N O _ R L I J P K(H S F L U P T J H K I S R L Q N Q A N U W K T K X \ O O J M L K M U U R A R S H N I P R Q M K K N T N K T [ S K M P Y J W Q T U G T J N T K R V K F K N N U R P N H V N U O T N S L P O Q K K M Q T O R R S Q Q H P M N Q M K S Q Q J Q R T U K Q S P T T J L Y K I L O O U \ K O T R S T I M M T V I K L T H E Q J J W O O P Q N P K M R R I I J N L K W H O K R H L P I R G N W H F L L R P K T S J N N T W I J N T W N I J O R S M L J Q W M M T K X R U M X I J C G Q N F U M R I P X K O F S T L S K Q K V V Q H U H J [ M N W G U I T N U W L H S R H M Q N E N S L J M P S L \ O L G O L O N Q M P U K K V W K K P Y L V R M I R P R$F P S L M M R L M L V M M X P V Q H R I N#1 M O L K J O R Z Q Q M S Y L O S O N P M L S O,5 R M P J M Q X P Z W U N O O X R K J O K T I M E H R P J M T Y L T O M J S > S C I J K G M Q K S G S I N P R O P E P O P L R H X K K F N P L R W J P Q Z W O R L J V N W L O Q J I N N T O N R J O C [ Q S O L V M J F J Q G I O P R N R N O U V Q L V M N M J D I I O G M L N M N T W P Y S S H P O Q R S L H S W R F I N S M&~ O P O R N S X V R R S T R K P N I W Q J I E K#e J L N P M L Y Q R Q(F P R O Z P L J O O N L G Y T N Q U P U M K M L S O N L S S I Q P P H M L J P I M V O H N U R J M O O P Q Q N R N E X&  S S G W O O M M S N,~ J D U N N U L L E R O O M Y W P Q Y N R M J V L S N P M W P P K N X Q P U Y Z N I Q U Q P T Y Q Z Q R W K O R N O T S O P P J X P J J O Q G F P U T S K K P M X Z U M M J Q R O M I M Q P K J H G J H Q X H S L O Q Q N P O Q U E F K E S Q K O N J R L S T P K L Q E S J O R M K#~ J M K R K X S Q L P O O P S M V J M S O L K Q N K J P O J M V O K H I L J H R L J L Q P G K V R M J O R O O Q S Z M M R P P L G E Q Q L R J R P I M J G K V O L Y L J N J Q G K K R T M R Q W C M O M O S U K Y L J F L O J N X N N R H M Q R E S L S P R R Y J Q R N T I S P L Q I I P R P S O N S S V K N P K K G U O T S K Q P O V R C [ W O W$\ Q D S K Q N L K J U C S E M S O S U Q P V R M L T R P J J N F N H W H R L O M O K N O O R O P J L R M X J I G T Q D V O V S V K P P X R V R K V K T S L O I U P L L R U W T R O J H J S H D K G K J P L P O L M H K N D F P V M T N J G X R L N M N Q R L M O S Q O V Y T S R J M T I H K H H P K H K T J N M F V L O R D$~ O S U R Q Q Q M O L S N W L K C K S S R L P I N T L K R N L I U I J Q U D Q S J O R O O L M P P X S P Q U H K B H F O T O K R D N K P N N N O F P K L T H T L M E K S O J U T I N I M L M K V T T Q L X W V Q Q R U R J Q S R R K Y R U L W R N U T J V I O V T Q R P K ] F O K U I L K Q O J N O R O P N V C T P R M S I N M F U"y S K N W O G W M P R N O R N Q Q G N L O N R P S V M V P Q S T P K R O L L L S M M R R X O Z G Q K I M K R R T L M J T N R H K P Q N H M I J Q L J Q(; J U V L J L K N V Q [ R N I O P N K V K I M J N P Q N ] L I O U P M K O Y J I R N Q V P R N O T L S R M J M W N G N V N S C C F O O P M J N Z Y Q J U L G W G R O Q L S I G N K L K R I N L X V U M Q K P R T G T G Q V N P P J K Q O P T S U C L&  M T U Q N N J N Q P U N E R S V S H O V N#T O J M G O R I P X J K O N M O L Y P K W U F P T P P J K N U M J F T T H Z M R Q(Z S L M P S K J T I P U L O R S I P M M M P U D Q V U V E J R P J G J R U S Q Y G N O L H J L P M I P N P H M Q R E M N G F V I G J Q L J Q X P E O K Q P S T G P J W ? L M S W P L W P K J I N M M R Q H U L G L F#~ N X P P W M J N R R O#^ R Y J O F O O R V I Q I S V I Q I S N R W Y N R S R N P H Q P(c R K O U O V Q R T P I J M T S Q I J D K J U L I L K R R Q O L Y U T L W K V Q M M K M [ N M K V R P S Q N T T M F W L K P W M E S U J W K U I T L T P I J G R L G K W M O S V R#e T M L M N O Q P P M H M I S O V T P U R O P S K O R W O R K S"  M I V O Q K S S H J U L P N N G J K K W R T E H K S J N N M J P K X P O S U M I$@ Z M M T C P L U S N O J U Q J T O P I K P Q M V P R H P Q M T V R Q K P O O K O K ] R N J M Q Q J Q W L K N R N N P O G G O H M [ U O T S V U H D Q Q S K Y L M J J R P N N M T O P S K S N P O M Q N J Y L V L L N Q"h F"P L Q U H U J G I Q \ I F J J D J Y R K K K J S P I V J I S L O N K L P O M O U J Q W K P T X M,y#j Z I N M J P H S P Q Z L#} O L Y N N M O T O J O R K G L T L L K U L P I Q S J X Q L$} W U L R M I Q M J R W L V R N J I U I O M M M X I N L N J N S U E L R H P T P H R K G R J W V M N M O N S H N M S Q O B L P M Q Q M M Q Q L P G U M T R Q Q I(D Q M M J L$K T I K R O J N O I S P H V U K Q S M T H T L W O M Y J T O N B L N M Q R K N I P N S K R L O J N U M R S N T#? V T Q Q G R T I G P S [ U K P T P Q Q Q J O S V O L K I S S K H J S&! Q S K F N R M P H O P R N M P P P J P I J K Q S K M T M P N J Q S U N P L N O V H O S N E K P G N K R O S P"^ Q J O Z N Q H O R O I Q J O O G S V L K T T Q L Q W F U R O D S L R N J X C J O&+ R W O Q T V H O I T Q [ Q U P S R M T I M Q N J H Q N M V O G H O L M P H K#D L O C Y H R T N F U T S R L Q R M Q F Y N W Q X X H G M O N Q F S Y M R P I S V J E M J K"E Q L P K P L P I S O P H O M V T J L K S G O"  T G"g L W W P O S R M L J T V R M O M K O K U L J U L X R L N Q R Q N M U J Z N R T W M S U R X K Q N O M G T N G D L P F L S R L R P I M#  K J N S S G Q K R R N M M O S O P K R G O J O J S I K D K L O N N L Q S M U P P J S R O L P&h R Y R I M P R L S J N S Q J H I J T R R O R N R P Z U S K W J _ S S O N J M U#c U P M P&+ N G R M S < N R M G M J W N K [ L S L L R L T P [ N G S U L T E V N I R I N Q H L O G K T P G S O P S P R N Q N E Q P Y H K L S I R R N Q P L M L M S H X O L I V J T N Q M F S O K V L L P Q T O R V S J S O N K T K C M O L L T Q M I O V \ O J W ] R X J R J R O Y I L W W N"` P O U ^ T E J Q P N S G I K L V#( Y O M N P R M U L K L Q U J U I Q M P S N I S#F"E R S W I N [ U S O J N @ P E P R O G H M U G R O N V P O [ S P K L ^ I S L R F R S R Q M N J H P M I O O Q J F V K J N J T J S R N M V P"M Q K O Q S S R I U N G U Q#I U K S M I H R P S X T U D S O S P T I L H M Q W M K S N R Q N N N N L H P Q L J X T P O E R U T K N U K R Q Q O R I I L Q Q N V N W H Q M P M O M R P K M H S I P M O I P P R P R X(t Q S U H I O N S T N K R H O K K O \ W F C M M K S T V#` O W K X O V J W K R J L P K,~ Q W U M K H I Y N U K L H K K"W J G E P K U I&~ S M ] K N O K P M I V Q I M Q T P U U M R J R K K L S K S U P P P I L S Q Y M T O V L N U N U K K P O W N U N I O N L Q O S R X N L P L Q J L J R L Q S N Z N J K R S J Z R Q G S P U P O Y J P P P E R R G U R M Y T G S W N L K R N Q R N N X M P"x T X S N M R T K P J S X G M K S P R S T I V L V C G U W I K N O O U O P L M K O M W K N O G W U W N U U O R N#, T T K S I D T I R I(  O U N M Q N N J M E M D J M O Q P H [ T Z I M U I Q U P O P X P N P M I P M G P O M J P P V L Q H H#? K U O A W W#m U$~ X M N H#/ N N T R H V W Q K R S L N T"0 P L L L S O N N D S H P K L O Q O X O E R P W R S N K R [ N H O O G K P M I N J Q S Q N P S P K J V K L S M Q M W"~ P L K R R N M O Q S T O H R P Q W Z F O O Q I$  P T W L N R K O W U N P S R R V I T O O P R K I T U S \ M O S L M O R N N P P N E D N M T S J X N P N N"G P D S G T M Q L R J N P O L T X M N P K H M V N U K O M R S R O M N P I Q T I R T K E L M M I M P E O D U M O J P N K V W T K O#6 P M Q V J S S R R R N P P K T T N K P R,( X J P S \ P S S M K$] P P T J S O L K J P U D D S H S S S V L R M M L K K O M R N#@ O K I H J O X K M Q P L Q E O R S M R F K N L W U Q P P S J L A Q Q K J R Q N T P S M Q X X M K O Q \ Y D T \ M K Q I S N P R T T O I S I P P M F N R V O D P [ R K Q N S R G Q L R E Q P V H M T S O S,?"/ L T V T K L P M P L Z J Q J T R ^ S L R L J K X G L D J L P R I#= U S I E O P R L U N U M N O M Y T M N P S B T O,  J Z O N Q Q P K L K G B N R Q Q T I H L J K S S P Q N L O P I L Y Q D Y P P W M S P S Q T R E X M P P S&  P Q J V Q Q V I K S L J R K R P Q D S G O H O Q Y M J K G,R L K N S"_ T H R O P J R L J L N H K N D S M F O K M I S O I M D G L K S J K V N P J O L T L L K V M&~ L M Y O L N S G S Y G J F N K R T M T M R P V I O O P J X X J L P I R M P N V O O I K L U H N N D R L V K P S#l O N N P [ S L T T O H I O R N L [ I K T M T H O I L Q J P N Y I M P M Q K K H U N K O N I H O M L M U O S W N N M S M U N R O R R R V L P Q I O H S N P N F U L M P M O Q P K L P J M L V Q I M U V I T O R N G R H N X F E H I U T G N K O N R V E N S N F K J P L I R O S Q N N M J [ U#v K L P R L T L M S P V S Q Q S Q S T R P W S M S J L J S P L [ L R N Z J X Q R G N Q L T L K P I E F O X M O N X J S U R N Y R N Q F T V W S H$1 K O S L R D U Q L U R N P R M L O P H K W R J O Q V Q _ E T P V O N V P T M K W K R U S N N L L N M O I U P Y I"F R M N G S J L M S R V J T K U M L F T M X N Y R N W P J K I J F Q P J I W J P N P T L X L J V J O N U V N T B D S Q O R J N > M W O V O Q R T O U T#3 U R R O L P K N U L G M R M R S U M V P P X Z L O N L L J F Q K J Y P Q G K M L N L H O P H R L H Q O K ? Q N M L Q G H M G O N T R J O K H Q O N N L Q K C Q W O T S V G K O C O Q U H M$K K P U O U J V O L I O I M M R Q D N O Q L G K M X N S M P P"U W P M R F J S S$  V O O L H(X K O N T R K O I O O M H L R H W Y J W S N P R I O H I O O Q Q N N U S S H S R W G C O \ M J N \ R K M U S U S \ U&Y L M U I I R L O U X I Q M R [ Q P U Y M N N L U K Q V K(& L M K R K P Y Q#L R R Q P M H#| S#B E O H J S S D L U I"C S H M G M N H W Q O J P J J S Y M J O Q V N P N U P N O A Q R L S J M G I L I G R H P P$_ T N Q Q R O P I G O M S I M L K T P O T E N T M P F P Q N Z R N M S M S P G R R H L Q U K L N T P L O J N S R H C S S T Q S M R H I O N R F G U J H N N Q I P I R R P U E K J H L U Q P H O N R J Q S N N O P Y M H ] L C P T P K P V N L E S Q W Q R V P G I M I Q I W J O T S V W N P G L M G R Q K Q U O K W K T M N J A P T O W T K J N T R M N O J I F F H R I R L T U N H H Q H M O U M Q [ M P M L Q [ C Q F N G P I M [ V K R P R K U P N M H O Q R E P U U I T N N R(; G R P D R R U N K K E H U J V L P N K K Q S T P M M T J M L H I K Q"m S P O M N U Q P R L Y F N O R O K V O M J T J R L R H M N T W O L C V Y P M H O K K L Q G L P S T J T Q L L M J K O U N G P U R I N J X L [ Q S K J Y V J G P N M L S P S U L Q W U P N P L N S O K N T R I M I P M N D I N G O Q S I K F P T K I P L R Q N J [ P Q J G Q F S T E P N P O L N E M Q K O L U V N P U M L I K V F O K M U M P Q N M > O O N(^ L I V M L J K W U L T L C U S R O N J G L M T G N V Q P T B O O R P T J N M Q L N X H W L(I N T N U L P L Y T"L S L K L T X G N L G W Q L M U J L T E V J I M Q [ P R W O M N S P R O L P G Q O N Q R L Q T I O I N N K X P Q N I O L U D O R I C Q O P R T Q S T X O S J L H$6 I R P J K K P L Q D F X K Z U I J K R W$| P U Q P S O J P O M U Q J L M N T O H R Q S W O N H S R K O I S S T M M F J M O M B V Q K Q L V T H P G M J J N Q Q K P N U R Q P P O W R S L J P H P O U J S R N O T H J W Z V L N R Q N U P T A F V P N I"- Q J K P P [ E T J J Q M R O V O R Q I M H$y J P O L S M I W T K B I K S X N Q O J S S I I O P Q O K O U Q L R P N R X S O K&~ L H Y K M P P Q S U V J T V M M K O M H S J J T R P E S R Q N S K N R X I O I D N U T I K M R N Q O R Q L T N O F D P J W ; W M L O R&T J E T)  U M O V P \ N N U M O L P(~ [ L H S K K P N(| R Y L [ N K P J J R W Q P R O O Q J P P R O R R Q N G P T R O N G M R R O L I L N Y P J Q"< S M T O P K J N Q H [ M O W P S V R H S O R R U O U L D K Q L N O S H Q O L S P O G K F T N P N M N M X T N M Q N J C P F Q L R R J K K Q L P S M A K M O P V L Q M F L I Q P L T N V M R K O P P J W L N I R R T O R O R N N P S P Q P R L$] Q Q&f M P P J G V T W K N N J T P O K&Q G W [ T N N W H I L Q J K L X P Q M P T S S I J K N L R P O I P M N I,K M L H(] L O L Q"8 T I U X Q Q Q L S I U H N D M P O N P K Q T L K U N M P R S O K R S O T N R V P U M S K [ W U V H S G I Q W K Q L Q L U U G K R O T I M O N L R W L E X R S P O R H M S G R M M O P P Y K I H T J#Q J P O N D M S S U Q P H Q N T V M R R M X V U V Q L T S$Q S P W T S V P K R P G V L O O N Q M H F V S N O M N I L Q L M Q K W W U N H Q I M K O F Q M L X S M J I I P R L S P O R F P L K H R J Q,j L U N ? B M S I V L L Y Q M O U O P L S O J S L F W G [ H M(M U"V O V K T J W P Q R X G V D N H S&  L I R S U S M M Y K M K W U O O T L Q J N O#5 J S K I N R F#k M P S O S N P P L R J T L H M I T H I [ P U P T O S J L N I F T Q H P R O N M$= M J O Y [ I K T P ? K P R P"C X M I U S E U P O O A W M Q I L F Q S P Q T P T R R S L M L [ Y N H O V I > N O I,~ E L N Q R K Z M I I T O M T J O R M J O Q T K O R I,  R [ X D Q P B S U P H B F F H Q(5 J I L U K Q H I L(+ O T U Q P K O S Q(_ N J P E M K X O Q T N H K J N L I N P Q N H H G Q O L W M Q J M K O L M O S P T R W ] N Q W R G U O Q P T I N R O L V M P [ M J K I L \ K N R X M F K S T L W L M Q S J M J I [ T J H I X M I P K P W G O Q \ O G R O J P Y L J N P S U S N N S S N P V G R L P K U P O Q M I J O M I K T G O P S H U G F W O O U P I Z N I Z V I E E G J N J R N K Q E P M K M U K I T R X T K P L P N W N G J Q S Q P Q S O H J V K R O J S R J O Q O M K O A R H O N M H O L F U V M G I U S J I O O J I I Y H Q H U S N T K S M P L T H R L R M K L Q M O W L P K W K X T N Q V Q P Y N S K L O N N S J G O S N L Q ] M H L P N P F R N S S I Q U J I#p C T V Q O Q L Q P S L V K R I T I N L R R R T S @ H R F P"F K S Q R T G J N M O O S N M T G N X J K O N \ R K Q J K X M F O N L F O N L O Q K [ O T R L R G J P M U J U V I I J K N N V S P M R L I F R S N J O L N K P S Q R V U R [ Z P L N#g N H O G T O Q L P P R R X R&D T O I I Q Q N R U K T N L S Q S M