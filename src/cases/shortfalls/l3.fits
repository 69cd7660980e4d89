SIMPLE  =                    T                                                  BITPIX  =                   16                                                  NAXIS   =                    2                                                  NAXIS1  =                   96                                                  NAXIS2  =                   72                                                  EXPTIME =                   60                                                  DATE-OBS= '2027-01-06T21:03:15'                                                 FILTER  =                  'L'                                                  END                                                                                                                                                                                                                                                                                                                                                                                                                                                                                                                                                                                                                                                                                                                                                                                                                                                                                                                                                                                                                                                                                                                                                                                                                                                                                                                                                                                                                                                                                                                                                                                                                                                                                                                                                                                                                                                                                                                                                                                                                                                                                                                                                                                                                                                                                                                              H K P P H X K R N N T Q M N I Y D X O L Q F M K P N Q S K U T L J K M P T Q M E T Q K Z N P R V L L Q V S N O S U Q P S L L N E J S Y O D P O K P J H O S W O R O R N J Q R R O N U L M Q N K I M R O X L Q T R S V G N R P V S M I I P Q S H N M J K T K S E L Q N L R S M Y M O H M \ L K O O Q V I T E O S R J Q L T X V K Q U L P L E J Q U Q P P L S P U S R P Q L K P K T T R K O O I G N J Q P T R E S F M Y R I N M S F P V V S J O N P R O M Q K U S U O X N Q D O M O P R Q H T H P K K L I P L O U Q S M V T M S M I R K O J T W U Q F K R S U S L > U P K R J J U R Q Q L V G [ N P T O Y N L K S E L Q M R M T S N V N Q S J U Y V S G B H O P Q Q R F E N N L U X T O R T R G I P S H J G N Q L J N S R G P J O J L Q R W F F O V L L P N R M J L L L Q W K N Q D S K N O T J U D Y I Q O K P R V Q P O S G P K M W P K P S N J [ Q F T P M T X Q Q F K N P G O R I L O T H G J N P O L V O G N [ R L T R L T J E N S Q I X S R Z O H K M H J X K J T K L M Q P Q N J S S R L G E T N K O E T R Y S N O V N N L P G S K Y H V N L N Q I V I O E P P R L N P K M R O K A H P O J N N S H U Q O X W V K O Q N S Z L N R T M M X N L K R L J Q V K P I L N G N J L M N P M M J I V O Q P Q M Y R Q L @ P B L F O V W K P U K L N V M P K O O O V R O L K I G W E O M P M P R W F F P H L T M H K N O O N ] M K K W N U S O N Z L H H G O L V L P H M N K Q K M R U F K W I I V J Q M D V O P V P M S O O S W S N M ? G S M P P M J Z L H N V Z Q H W V G W N M N Q N Q O R P P R K M H N I Q O U O T M J M P R H R J N O M Q J Q M O T O P K K W T N W J S Q K N U N Q J U Q S T M I G N X H I N W N Q Q S S S N V K S M K P T V I W O Q Q M P R U P H I O W M F R U I L R T R Q G O O ] U O M P R P J R R R N P K M Q Q B O P Q B I N Q I M N N K U U L R P K O Q Q E R N T J N K U L M Q T I J P G T J P J V R R I J J ^ I P M P X L X X O L J V S M V N T O S Q S O Q M N I P M G D N N N J P M T O Z P K X O E O F V H P L T Q H [ G L K N O Q Y R P L M I P P O X R R N G O U M R K O K V O L R L J S O W V N N M M T T Q O W P M Y Q I I Q S O N F N N T Y M M L P Q U Y T K L R M O G V U T P V O R M Q P R P Q F O K V G L E F V L N M H H J S T P S P [ T L Q Q W V U K N M O N T O J H E S L N R P _ } ~ | e U ^ K T V Q W F J T N M I T L K S Q O N F M Q L [ C U K S R Q G Q K O Q M P M I M J N P O M Q C P \ P H K R J L L I T N L O N I P T U U J K Q N T U Q P G Y J V K K P U S K U R Y K a ~" # "  ~ \ I M S P T L J W Q N P L N G S M O N M P R E L E N J M O Q Q G U Q R K I H J J N O T E U X N X S R S N N V L N R Q U N J M C C V N N N T U I P V L J L K U N W U O Q O S Q L U V H x" ' +j'-"  ~ M O P U M E R P J V U Y R Q T G T S M L L G K I G P H M K N L M X P T Q R T W R N O U H P I @ W U I N V M W Q M I M L P P J P K N R H Q Z P D F N S Q J L O G F I R N R ] R L N P ~# *~1 +~#' ~ L T Y O P N W V N U J Y M I R P P Q K J Q R R N E K X O N J Q O R I U M E P P O M R T M J P Q H O N Q L J Q M S U K J M I M V P S S O L H U R K P M Q W T P R D I L R P P Q L D U ~"+' + ' "2 ~ U X P R Z M E P N O F O S Q N L K Q T P P J N N O M R [ X V I R J Q J J Q R \ Q V R P K N S N Z O V P Z Q S R K R O Z U W Q M N N M M P R T T L T R U D P G M R Q P N O U P E S M ^ ~" # "  ~ \ U M F M K O W N N P J M L Z N S O M O P J T O Q G Q ` ~ ~ ~ _ Y O I S M T P K H I R R F R S S R M P S T S L P L L J R U M O V K T O P J C L N O M Q P U Q L Q I J M J I Q K B K M Q V o ~ | Z U S Q F L R O H R K P O K L P K M Q J K L U N P Q S d ~"`#~"c!  Y G N K Q J R Z R O O L S J M U O R I J Q Q M L P Q V Q N J R I P R M Y U N M N K I S K V L N M Q L R I R H P R L O K O J O N K P U ? V R M V N R Q H O W T R O N K N Q T N K O G K ~"x(~- (k"m ~ R Q N [ Q O R Q U N K M L T F V N J I M D S V J R C M L N N L O P H M M O L R K I V O E Q O P G P J I F J J N T O N P E Q K J X T S L T O L J S T N I K J H T O J K G L K S T J P ~#~- 47- #~ ~ R P K R L O I L V T R N V \ T X T Q Q K J N K Q F G S J O U J I L Q N R P P I O I R P H K N M N K M S M S S T X L ] N Y O R L J R T U M O P I P K K J X H I T J ] E I V W K U P N |"L(k- (s"~ ~ W F Q O S R O T J S Q T V R L N E O C J N Q O K S E I R H E T O H P P R R L U Q V S N P R S T M R U R M N M I O O V Y M F U Q M T N M M K L T Q R N O V K L J Q I J J N E L Q U R c! "}#~"s!  b \ N K R O Q N H O M Q K K L N P K X T K N S Q O P T P J P N V R N S J H P M S V Q L J N R V O J R Q Q S O Q M N T O J G R Q P M R R Q N H W M L L R N Y V G P W H Q Q U I K W X J ] ^ ~ ~ ~ T M V Q P K W K P O E K W S K M G N U O ] L M M S R U I Q S M Q X J R S V K H H S Q @ P N Q P V M I K O R W I O I P L G V F Q Z I N O L T O T N O S K U K K M J K I H Q J P T S M K H N V K R L K M N P V L J P F X @ R V L M S Q G O G M P P N S N N Q N V K T S F G K M S K J I S P O R L R Q Q V M L H J Q T P L S N P Q J T O U V J T P @ N O P D R S J Q I Z N P K R V X N P M L Z O G C S Q H N R W K T S O O L O O K F P R P N U S L G P L R I T M N V K S L Q C I L O L L X D R I U N M T N H O L T I U G N K X P P N K S H Q S Q Q L I O L T P Q N D P Q R L O L T M Q Y Q K J J R M K N V P X T P Q R J S L G O Z M P Q L M O N I T L H M P M N V V Q L L Q X M O R T I O R B L P C I L S O R V G T M O L S J F U T Q L I Q U M I R M R L L U U L S X L T P R J H W N M I K S R F N O U U O S N Q G P P T T T L G Y T L P S V Q N V P I S J O R P N P O K W P J P I M T R M P T Q Q J R L N N T X U P N G S R M O K J O N F P U K R _ O T N I S Q R P P Q R K L P K R O X P O S T Q K L Z L L Q I J Y N Q I P E S U P N U N J O R I H O O G Q T \ F T D K R F X N Q L Q M P L O K Q M J P Q N [ H W I Q N H P O _ H R Q L P V S F N L \ P R F P L K O P H Y D Q M V J Q Q Q N T I V J S Z N O L N R Q N X S S P ] K N M W M Q H O J P U P J P U M [ K K F H V M O P N P P H F N U H D M K O I R M N I I S T L P E T J F N V O P O K M M O M D I P K L O M U N Q G J T R E M Q U T Z R M I T P N Q N Q R O T H R L H U O O M O S Q P M M M I P S X Q N L T K S X K O H U M J K Q J I V T G W T H Q G R D W V L G S N R R H T K V O Y J O I B G M O P K J Q R K I N H G I C U M I X N U W S W L L G S L Q M O L R O P F W R N U E M V W S O X O [ H G U Q N P X P H P S R Q L Q O Z N S K E R P L S L F W Q M N N Q G W B R O P M H M M M R M Q J J Q R T G R E W I S L M M Y O F F T W S R R N I Y K P O R X P L R Q V Q K S S T P I O L T Q I I L V G M K I Q Q O W R M ] N G M P Q P T W G L M X L R Q U Q Y Q V S W X M P P H U L O O P I S M J N X K O F T N J L P O P N Q F T M P I R J P C Q N T M Q O L Q M R Q O F J I M Z F X L L R R Q Q N R F H H N M H O T U J N V P R K W \ M M K I R U I R M R M O J N M S Q O M H N H F K W S R T T @ M O Z K O U Q L W O F S N M N O U Z O V R N O K U P J L N Q M P H Q Y K M _ K N K T J S J X S L N P I C N K L O U M K V F V S I R ` M Q T P U P I P N V @ K U H P Q R M E O P F N I N N H P I K Y G T G V J S O N @ L M P A N O Y H J Q R N O P V O N T J R N L I L X O N R M U O U K J V R S T L O M X S I P Q S O P Q T R Y M K V [ N P Q T P K R P V U I P M K O Z P Q O L M H N R R O O K L O T I K N W S V H O P \ F Q U L K X N L N P M D W L W L T U T L J T N W O U R P Q Q O G R K H H S R D Q O X R F F P M O N N T N L N P T S O S I K S E ` H V S H J S Q T T A W P I \ T M T M H C J I O J L O N P P L S T U T R H K M Q J S K T J M U J P S S T T L R I M M M A T P I L O D R K O R Q L J O G I G N J K B O V L O M W P J N J I K G T J Q H N G H S M R G W X S P T Q N K R M O W M R R T E O N H L M S Q M B O I F P R T P K P O F X R K N K O G S R Q H I L M H V O G R J Z N T S L [ G P H J E P S I K M G S Q U O K O [ O P X I U Q G J Q T J O N P O O H X T R L S F N R O T I L L O P O L H M F S L P T M O K M Q T P W S U K K M S J Q Q G P L Y Q N P Y E Q X Q O I M G I W I M H P S T O M R O T T L J V S Q Q L W U L O U Q M N M M Q K K I H I L K J N C O V U Q O L N J N N U N N Q P T Y P P K T S R H U Q R L O Q Q X P O O M L M [ O J P W R N A P N J K R S E M O Q K R N S M R J T P Q O H M R V L I R O O K W M B L M H R I \ V L F K M S S Q L G M P S R L W Q I K Q P U P G U T O M O M K N H K J Q L N Q I P G W Q T P S M O Q I A Q E Q J K P L D Q I U I M M O K O D O R P T P M N H T R N R R O O U Q J W V M R O W L O @ O Q T M U Q K T I V Q J L N Z H E Q P L U N W M J P Q L L J P P P T J J W P J V O W Q c ~ ~ ~ Y H L N I L L P L J P O S P P M I Q N P V Q L Q O W P R D L N S P N N G O Q Q R J V K M N L G U W R K I I J I \ U Q S Q S L M Q Z U M R H M P R O Q \ P P Q J R L K Q N N C P P Q U M X! "P#~"N!  _ P I P K N T V T J M R D K P P W R J Q V O Q P I W J S M Q Z E [ Q Q C J H M M F U M P V L N O R Q T M Z e i ~ u Z N T V R R J S O L S R U J F N R R T S R K P U N E O K N U N O M ~":'~, ( "a ~ Q L J P U O M Q O R X A O Q K T M P G V P P I K P P I S N W R S L U L O N Z O D S L M Q R F Y O N N V P ~" # "  ~ T N P P M T H X R L L W V S L M T O Q W Q [ Q U P H H Q V V J N ~#z,]3 ,4#~ ~ ^ O K I M O T P I P Q M V T P S P T V T R P Q J V J Y K N Y U O K N M O K P N J Q J I K Q E M F F T P j" &~* &~"  ~ N P S L J O P K J M P P K I X Q I M R K T V O Y J L Q G O J N ~"/'~, (O"< ~ K O W V K L M L M N M H N S N B N H P N S M M N S S U Q J P M N T L S O H K O P E J M R R [ M Q L M L ~# * /~* #  ~ L P P S G W R I K M U O S R T J L Q Q M P P S S P I L J P O P b! "~#8"W!  N _ U F M O Z U R U L M P T F M S L Q R Q H U R R J R R L U R M D S K K [ S I L C I I R Q Q W P N V E O ~" &~*<&~"  x N U U M Q J I R G Q Y O W Q L P M U L S K I S M N T N S Q K L M Z w ~ ~ ^ G R P Q M J Q K R K Q N N Q Y O N K S Q V I N R A R W E Q W Q I L Y G Q O L I N L M R P O Y O L J U Y R Z ~" "~"  ~ W F Q L T O J O N T W K J M I U N Q N U J Q P H P O N K R P I K W U M D P N V I N M L S O P G M H R X N M J K V W Q W O G N Q T K M R K K I H I P R K P M U J M K M Q J F O O H J O L Y n ~ ~ ] [ I M Y H Q S K R Q L M M M H L E V G O N T R P M R V Q N P T Z N E N S Q R I O S P P N M W S N S W Q O I X O W N H M H T M K L U R P Q S O S L N I U O U L F S V N O Q N M Q R M S K J R U O S P T U V O M P T O N R R R M U L L Q M S M S M R Q J P T C N K P _ K K P U O P H W Y C S R U G R T Q H Q J S Q J U L M W J M V L L N P O V L O U V I S N J O K J K Q R N K T L V Q V K T N L W Q O Z N M M O T T M S I K I N O Q U F U P P I U W M K O T D R L M P R W K R I R K Y R P J L S P K D E H L L M J M S Q L I J O P R F T O R L P T P K O H O N D N S R N O U R O N U K O P S R L L [ C P L I I P N H T Q T O M I R P L Q J Q I Q T C H O H M K P R H P V V M L S P P T Z P M L O O K Q Q P M T N N K J T K F O I J N U N P Q O L J R L Q B R P D K Q P P S J I L V N N Q U K J Q Y H M I P V I Q V V V V Z U N S I M K Y K \ E C J L R N R R I N H K K U R U L N W Q K T V X R V Q K W P K S I D I N M J Q X U R O F Z D N K Y Q O L R M M V Y V J J D O O P T K R S M T O J L O A M M U R L R P O N N G [ O O S M O I U S F T G M R O Q D T L O P T N N M R N R Q Q R M W Q F H Q E R [ Y D K P K R M I U J M M L Q P K L W G O S K L Q N F T N P X X U K N I L H P N U I K J M S P M F C U D M J H T I J O N Q S R S O D L M W N R Q D U I R I N S Q I H H J N M M B D L P F G Z R R P I W W U O N K F I R E T P Q Q P N N G Q Q J N P V G I J H [ R U O D N Q W M J S Q R G M H G M O D Q N J N M M O [ J T S K J B [ R L O O G L N M T L J S J L R K P N R N O U P K R O B L D J P L V P L S F I Q K X Y G H L Q J U K L P P P M J T S U Q N T R V I K W T T K T Y D B O J K T O L S L H N Q N L P R M Q R U S W Q P R V L Q L M S M O J V F I Q P D T N P N M V D S T R O O W O V I ] T Q R O J S I R W K Q Q O X Q J J V P M V V M Q K Z N H R P O R S W T H R N J J Q L S K P X W K P R X T H U S O L I E U N M R N G O S R R H O G L P R I E U V N M E G Y S Q Q W I E K J Q H I R J L P K N O K L O S M T O M L V U U L K K K T P N V C G N T M J H P R O R H M T H X Q T F R [ N J G L R [ S M O J T R U J C I O I N Q N R R S H K X S Q J V N N L N J Q J T C E P O O L J Q P K R R O O H D P R Q S S N M I M J O L D N O X G Q Q L L P M Q N T C H O K Q Q N G L L Y H H N Q P M M M Q Q N R F J W S L N S F O L P M O C C I M K O R V K N P O K I S M O J U G V I G P M L Q K U R N W Q M J V O J F O S S W N Q V V K U O D S K H F I S J N T K N K P G I L V K U C I L J S N D R G N O H N M J P T G P P L Q X P L P V N T O D L L R Q Q Q L P T M D Q V H Q O U M V K S O R K I P O E N R G H K O U W J S M C Q N @ S U N T H P S M O U Z O K P \ K Q V K L Q T W M P Q H I N Q X T M P N O E T O N T P E G K M T O R Q I L L Q J K W U Q W M Q O M I S M T S M Y P M R O C P I N W E K L T U S E T M U Q U R \ N K T L R N M C L I Y I K J O P N K N L A Q E G C Q P S K R R O \ O N R D P M H T O P N W Q I I O Q M K W K S L D O I T S \ Q W M Q L J S P N N P O H N W S P O H W P T P R F O S R P P F O L K F Q Q I N M Q U K N W N N U L U O N Y V P L H N S Y U N U Q O Q I J O Q W K J F P P H N K H Q L R I P R L I H N Q O O K W N M B M K O O M Z O P S I F I I O Q L R H F H M U T K ^ J U O Q Q W R S U R K F M M Q N U K ] K L V K M Q N Z K M J J K S L N T J L T M H J P H P N J Q Q O L L R M I M R D R D P W M T J H O S J R M M T N R N L L H B K J R G N G R L V P O M V J Q R M K R P E R P I N J R O T K H N W X R V O S V M N L J L X P P T T G Q Q E W M L O W W L N L O T K T W S L I Q T F S G S U \ M P P U M O H O P T Q O V J P U N R \ L H T I M L L R X L T K P Q M I O V Q Q S S U P N K T U S P N L N O V O J U Q J N S R Y N N Q M O S R O O D Z F T B X S M P N Z P S O K O M O M J P R O V M P I O R I L L T J X Q Q F M P S M N L [ K R Q K V L [ L O E M Q N P K S I S O T W O N N F I V N L J J R R P E L P O E X G F N R J W L Q I J Q M F M O Q T N V [ I P T L I O S V S M Q T R V D Q T Q V N N J U W H M C O [ P T E E O ^ Y [ K E U R K S H M P R N Q Q K J N T R R ^ Q B O S G H L S N Q M R L O G C G O L U M P T L S S O L I F R J V M K V P W F T R O V P L L W M B J N M J M O U P N Y L D J K K S O N J N R X S T D M M J H K Q M R G I M P F J I N V K S O K T R A G Q P P Q N W N N I H P I N H S T K O P K O R M L Q I R W D R V M W T S J O J O H O S N N P J L P L M T K P J P G P I H T F K K N G N K O G U E N O I O K P L O C N R N R G O N R P I H Y X P J W N N U N T S L N U H N O Q ] V N W O N Q H Y T L O H V T M P X H J Y O T G P M M T P W H N R L P U L P N V U T R N S R J I ] N O L Y I O L I O P [ J O O S N T S R Q W P T G N R R T W \ D M