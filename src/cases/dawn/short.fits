SIMPLE  =                    T                                                  BITPIX  =                   16                                                  NAXIS   =                    2                                                  NAXIS1  =                  100                                                  NAXIS2  =                   80                                                  EXPTIME =                   60                                                  DATE-OBS= '2027-01-06T21:04:10'                                                 END                                                                                                                                                                                                                                                                                                                                                                                                                                                                                                                                                                                                                                                                                                                                                                                                                                                                                                                                                                                                                                                                                                                                                                                                                                                                                                                                                                                                                                                                                                                                                                                                                                                                                                                                                                                                                                                                                                                                                                                                                                                                                                                                                                                                                                                                                                                                                                                                              N R W F S J O Q F M I Q F W L N R N Q R X K K N Q O C R Z L I L I Q R N M J P I P Q V Y H F V K H J P P J M J G O N V L R N N R J H U Q M S T ] P Y L P O M T O Q S Q G T L L M Q E M W K N U L O S N K T U I U U S V G V U U Q L Q P H H N Q O S Q O I N I O Q U R G T K N R S G S R R H P Q T I O M T M P K E L C N U Z N P Q G I O O T Q H M P Q E L Q J X O S I K G P R O V N W Y U Y M M ^ I P ^ L R M R O N M O P P O L R Q O P Q N H X P O K L N V M O K N P T T U L O N T M [ T P S N V J Q O P M ] P O O V L P R M S V X I N P O S G R W T N M C M S M Q M H W T N J V I L U R N U L N P L J I U X I C T O M V F U O N L N M L X N N T Y S N R Q I W P R P J T Z T R K P O N O V S M I L Q R S O W U P R T Y T E O F U K Q R G P H T K P O Q S J L S U V M H L O R S Q P Q Q Q E I D R S R N V N J W K M R K N L O W X S Q H O K C S M Z L G P G N D G P P M J R N M N L V I I Q S K V R O P L T S I R J L T O O Q Q Q S U N F E M T O U C X I T Q W U S G M Y I S S O Y O O M P N N Q R L J N G J O R W M L K L P O N M Q M P T P M M H Q Q G R O I R K J I R M R I P V L J N W Q T H R V K R O C Q U P P W T M F P O F W H I N K M I R T P X H W W G S R J L O R Q R P N K M H I L S G M V Z R M L Q [ H Q V Q L Q L O J O B I M M T [ T [ D P Q Q Y N F I R S M P I D S J S O J M N P S K X J K P M H U F Y K N Q R T M V M U P U J P Q H L N O S Q U O Q M U K F M L O H Q P K P N M L M O Q M I F H ] P X T R R K O J D V K R S J P W J M U J J O Q X S R R P N T D T L P L O M O T K M P Q U P W S M X K P V R Y O E U Q O H L I E D T H R T U K N J V N R P N O O L M Q F Q Q S R K L R V N L K N E Q C G P N U V A K Z N P W H P S N P P J W K U M V X R G I Q R P S S V I N M K Z X I U Y R S S U N U H R U Q Q M N N H R N U N M N G N P V S P N N P T H K O M N U L M Q J E S G O X P P R M V O T Q L M T R N J K N F O R F H D T K V J Q N V P Q M O S W Q K W Q T J R J Q R N G N K M H F N N O S N R M I U P N V N M M P X P Q G J P T H Y L R P T O T K N K I N L H K N Q P P M K P O O R S M M S T N F P G N T S Q V G P M M L P W Q O V M Q [ M L E P L P M S J D O T M S M Q D N Q S ] Q M [ T Q S V H P G K R K K O Z O N K N @ R Q Q M N O U P T M J K S P G N Q U J ] U O K J L P J Z E X N M W R M M H S R T W L G U N T W N Y S K L S U L M H N X Q M G M U L < J Q P P G L Q N e ~ ~ w a I J J M M O L L U N M M @ Q L N T M M P W O L V P M S N U L R U P [ P P O L R M K G M N K W U L I T R G G I H M J X Q P P O S T J U O E [ I I D Q X I V S J P L M M Q P S G G E F L K T X O _ ~" "~!~!  h O T K V Q O L N U K L Q S D O O G H O P O L N K O I L J Q N V U R V S [ P Z L V I I F T Q K R V P ^ K O O P W I S I Q Q W S X M M L U D W R N T K M O P R T N G L N I J P K P M K Q F Q V ~" %Y( %["  } U K J Q N P H M I O O J W R I M Q S U M V S K P M X N V R S K K P R R P R P O Q U G N O K J O I O P W X P S P Z O I L K P I K R G P P Q G I S Q R L L R F U Q N Q P U W S N L I W P P V U ~"~'~+7'~"~ ~ U T O O U J V Q Q M S U S O N F N T R R V T Q N V P B L P M N L S S T Q G M S T O N T K P L H M M W J I W G T N S H D N S S X G M G L P N K G P C J O Q P N L T X T X I P J D N I L U T \ p!~% '~%9"  ~ V J R Y O P Q R J W R O M O N N W R K M M L N I T J J Q O P R T N K K O T R G O [ N J N M R W M H Q D S P M P N K P Q P I N I J S R N T Q Q U S L F M U Q J D O G V N W N W I Q J M M N T X! " "~!~ ~ d U Q T Q S Q Y I K R I J S S T N K H G K T M Y X V R c ~ ~ ~ j V P C U P M U L Q O [ K M Q J P X ^ J T P T O Q K E N V E L P O Q T N I S P D R U L T N Y T G Q P P Y K Q L L K V H N N L Z Q d ~ ~ ~ j C H T Q S P I S F W N X L Q I X M X K T X J L M W Q i! "&# "U!  e U P I P P R H P I R Y P M O S K O T F S C R K I O H L W H L U G Q \ D R L N G J [ Q S S P F L P R K @ S H O O K S P R I L N Q R Y R U K S O P Q G B Y S T N S U L H J Q O Q Y P U W P S P ~"2&.) & "* ~ Y I Q S G M V S U R N S Q P N K P L G Q Q M X T L J S P N E M Q \ U Z V J O Q F O W P T P Q E M P L K N J Q T O P M O L M T K Y P I M H S J J N Q M Q S L L P Q E S N L N P M M Q T P N N ~# ) - )m#  ~ V M O O Q H I P P M I U M S P F O M S I L Q M R Q L I R K d M N I M O T Q N J H N O K [ R F G K Q R O O N M R S J P S J F Y M S O K J T N O Q S W U N H J L N U O O P M V O K Q O U N P L ~"2& ) & "  ~ M N U N W K O M I N P P J Q H E T M Q E O R D K J H W P L K O L P T R P T S R J Q T \ N I Y G Q P S R Q T S T L R U E K M R E P T M L P L K R L T I G U Q T N Q U M J O S O S O K N S P W _! " # "G!  h I R L Q J P U V I P S S R L H K Q I N N F W R Q O Y R Q H K U W E I O M S T J L F N _ M Y N J I S U L Q T Q N U Y U N V B @ P N M S I L I S N W J N L M I U M J V R R Q Q K S P K J M S S Z ` ~ ~ { d K J \ J Q U U U M O J L L N W P Q N R V L P T N R X V O L L P D G A ] M P M M M R N O Q Q Q O V S J K P U L I V T O Q U Q K K N K L C T H R K Q T L R L N M H N K N J V S K J O I O U L S [ Y D R Y L M S V K K U B R S R N E T P K I S N R T K N T T G M I M Q V P Q Q R S V O J \ S O P Q O U I R L X S P I I K T K N K N I X O Y U M V J S J R L S W L K I S K V N R S J Q R R L V L N [ K Q L B T K H U T I E K S N E U N P Q I H J I I M L J M Q S O N N K X Q R R H O P K T T T R S J O I P M I L O Q V Q P O P R N T P M R J M K V Q J Y O J K G K M P R O G P F M I V O Q F I Q Q J O K L F T K S S G J S O I E J Q F [ P O M R S N J Q P H M P L U Q P R N X R J M M R T R F S Y K P G L P T O P G K J S M L L L P P R T R S S Q T V U R F R K B H J L O U M T U K L U V R B R D Z N C Q X L N L R O Z H M N O L M R J Q R M E I X J M O K O G H M P L K O M L Q O N I N V H S K R G S T P R I Q Y H M X M W S L O U T N Z V M J U O K H Q P P U K R T B Q U M G Q H L P N Q N E J P Q Q K X N X V N O M V S V S M D Q V N G M V H Q G K L S J J N V O O F K Q P P G U P M O V W O X Q U U K M R Y J K N O T L H K Q N G H L U N N S E K O T T E R K Q Y L L N H P K U M I N H V R M X M N T M O N D T S P Q V Y O K N Y S R S P S U U N Q G T J V K W S O J M P G N P J I Q L N G S L V Q H N K R O O M G S L R W P G P M P T T P O L T V X Q U K O G R O O Q O T S V J N E O O P G M I R L P Q E J V B M S E Q Q H N M N M Q U K K S V G M O I L N M L B R Q L S P M P I L M G V E V M L O V G N R P M T W Q R V N I L O J T R [ P H [ E V Y N J U J Q T T O K V K O L K X R S Q J L L E M S Q V R T S N I P U V Q L M J P M N N L T Q P Q K H T S L L O ` M K G J M U N O J R Y L K M O I S E W R K K N W K G R F M S P P P O N C S L U R L W S N P J S H S N E L P O G N S P S P E Q M L Q W J S N D I L K X T N Q M U L F M J H I T Q H T S K L S D O Q R V G V S L E N I P R M O M K K S L X L W H N H P V I S V M I W N S R Q E J J D F P N Q [ J K P I L M P R R V Z S I W _ W P C T L O P U T M H S [ Q L M L E U L O R T U K K V K Q P Y N L L S V P M U H P W O M D F I S P E W O W L G S N T V N T R S Z O N W S G J K @ W K R M M Q O I N Q J M E K K P N W R S U V T B P B K W M O P V K J L G J T N U N O V W H M M Q S S M O J O I K E R S P T J Q T M Q S V P K I K M J M M T V R H \ Q F K R O U W T M H Q U K P Q U S J V S S M S R R S I N O M N U M J P R O Z R Q L K J L Q @ M Z K W N O I M L W X J G V R P P P J L K W P W N Y V N V U J W M T D P N L G L G P U L K M P Q R P M L R L M P P N K N X O Q P Z Q K Q O K F O J P O Q P J I J U O L S G P L N Q O I S I S N Q N N R H G R L J M J H N U W U N U N I K P G [ S H T H N O U L M R I M T P J S I H S R S K P P P U P Q M O L I M E R W P P H O M T T R W F P K R N J K K P Z N R N Q Q S R P K Q V Q [ E J W S U K O R P L I S N M I N T I O J M R L J P R L V K P N S C J M W W M Q G P L R O \ N H O M R N Q M K G L Q N L P E R R R O J N O R Q B M M Q G M N X K G I R ] O V O W F H S I N P N R J L V G B M O W S R M K P M M I Q V M ] U O W U O C N S O H K O G P W J S R W J P W U U P S T R Y U J S K Q N S Q R Q L H V M P N P U V M X S X J T N O R W M F P Q P T O W Q [ N V Q Q M L R M F I G I G P N G L O Q K M S G R E Q H P L P M J T J L S T S H P X G T L T O K K M K I S R [ P K R L K O K P R S S U N P U O S L G N Z K T V O V V P R S I S U X M Q F T K L W U Q K J J E Q Q F Q P M Q N G P V R L Q L C L N Q P Y T Q S Y O N J K P N S S Q Q G N R H S P Q P M F P N T T O P I T S I K F M O T J P M N O I R Q Q J V F U P I J P O K B P L Q T J U P F U G P U N U O Q R Q L P P J T W I S U I K M S J P Y O M R V P C Q M N S J L W U N X H O ] G L P H J R Q M Q S V O Y N N L N T O P O I T O N N M V Q \ Q T L P J U K N M L Q J N L L I X P S T Q O I O K S L J N X X O N ] L J F T E S Y Q P R V K I N V K R S P E R @ V I U M L L L O N K Q M J I X S N O E R P N Q L P [ R P Q N X W J X M V K M K E L N S R O Q O P R J P P O E W A R L N R H N K B Q O D O N X R ` ~ ~ ~ _ G T Q Q S Y K > G J J Q L T T H \ Q K U Y T V M H P T L R K K G T L R M L E R R P M F Y S R O N V T U T Q V P J J S N S V O S M L Q S Q T E K W R R N I I M H V S N P J L T M V Q J N K N [ s! ">#i"}!  W F M V U P N N P M X T W K V O P L S A O V Q P O P R O O Q P R N P M G O H M T R R O H P K O U z ~ w X P Q S R P F O T J Y O K T N O V F M R R O S J J X N M I Q Q C L T P O K N T K N N N ~"~' * ' "J ~ U J P U J Y Y P O O R U R L H P M H I S R G V R M N Q P D J U O Q M S I Q N M P N P K N F \ ~!q">!~ ~ i X X P H O N Q O Q S F S N O H H O F S Q G U O G P T Q K Q R Q S K O N M G X N W Y ~#B*K/ * #^ ~ X Y R Q K M U S N J R M G P N V J N J O O X X L L J N L P M R N W Z I T V N M K C P Q P G ~!~$~&e$~!~ { L S R K R H I Q T N R T Y Q U S K F K R C M L O O X N U T Q T H K M Q R H K H N U ~"e&~*&' "} ~ S R O T Q O K M R N J J L K P Q S O Z R N P H N M S K P Q L J N Q I A P S P L E P M T P J ~"+&~)m&~"% ~ X Q M Q R P M P Q T K W M P L J O Q W S S R S N O O S T U V R G C Q N K T P O N X g! "Z#8"~!  f X L U R R P S Q R I M L G J O J K R N P P T Q P L W L N J O O S S K Q R S J H [ I O T U ] ~!~$~&[$~!~ ~ O V J V U Q F W P O ] L K J L S S R J S F _ V I V N P X C M S Z U P L P P N T M W L \ ~ ~ ~ n \ T H T S D O L R Y U S M S W J P O R P W N Q M P M Y P P R L N N O M S W W N M U V T R P L ` ~!~"#!~ ~ Z R L O R M Q L K R [ R K O R N V X ^ L M U S Q M N R M H E G O Q M I J G M P U G V X O X U S J X S W W K N N P I O M M M N N R N Q L N Q J Q Q H N L I O N J Q F R R L S T F N U L F M M X U [ s ~ ~ f O J T W J P N S R N Q I P Z T P U K N P S I U R I K N G W L H I O J J N G K R L U L P Q Q K F O T M M T K L J I I T R K S O Q M L [ V U O N X L Y K M N V Q S L P O P O Q N V S E J H Q G U O W P T Z N Q Q U J R P W S V N W N V Q U Q R O N J L J A M L J L V G P Q H Z M Q O N L I P P O J T N S W T L S Q T Q S N J U K L M Q F \ O H J W Q E G K S J N M Q T Q N R O R L O V M E S H P Y Q R M D M P T M K J Y P J G M P N G O P S T Q Q O K N O O P K T R K N N I X Q Q L Q U Q M D O S P R V Q J H M X M N T T O A R O R T S N P O O P T U N S M S L Q O R U M K K N N J M L N K H S U R Q R G N T Y P L P J O H Q P U P J J S N L P S P U Q Y U M O J T N F P T Q O Q O S J H M P R K R W S P Q P M M K M N U L P N V L R J L U R U L T P U M P M F P M M N S G R T N S M K J R I L N N U H Q O I J S Q O O P K N R U M M R N M U K L N J V O V G I J P P O L J O M W S S T W N R K P P R G Q K P W G X L Q G E L R S H F Z K S N M Y Q H L P Q R T N N H T N Q J E P O V Q N G R O T Q R X S F N C K O T [ G Q R Q L O M H Q P I R O X O U Q M O G K Z J S L J H Q O T M R ] Q H O K Z K S I T T J O U N K O R N P G V J P T C I @ X W P F A S R R U W T F N N K I Q K C Q G Q L M F U O _ U S P N R S N Q J O U N K M R M V R L Q N P S Q Z F R K R N K N U W Y S H K O V O H M N M R P I N P M Q W U D J K D C L I I J O K J K T O U M U U R Q N N P K V M V H P S N K P P T E R R M T P V H R R a S N Z I K R N R M N Q Q P U M S S R I J V R T D O O R F V M O T I H W W T P G H ] T O H K N K Q O V W U T U S T N Y N F T G R P E K E R N L O W O I M V Q R L Q O U Q I M T U L L Q A P V I L K O M P O V P Y S L L N K M W L N D Q O N T F A Q L S R P K Q J R M T Y G V R J X M V Q R U J W Z L H K N O J X J P R V V Q Y M G N Q O K M L K S O I Q T T R M L S H V O J P L O O U T N F P L S ^ I K E S L T N S Q K Q U G V W O P P P Q N N Y T O N O O P T L S P M N F V R O F Y T O [ O N H C N N G Q L W P G U N J U N M R N R N W N Q G D Q U U O O P O K J M I F P W T U H U K G P K P L H Q K Q N Q Q O Q J M S J N H R H F I L U I H M L W J Q R D J P H T R Q N L N N K N S Q M M T K U J R L K K R H M M L K K S L W R R E S N J L S U O H R N M O V J W Y O C Q R O U D R K R L S K U Q N O G Z M N W N K L N O L O S N N H J P Q K U H N O Q K M J Q L Q P Q N S N K Q F T T P O K R Z M O M K P L O Q J F V O R O N N X X N K R R @ R O X N U D S S L J V H E M H M U V V M V I Q R T X L L C J J T D B J O O P M D T S N Z P V ] K P N Y H T O P P R H [ \ Q R N T P P R R N R R K I K X L M O N S M U N K M T I O P N I T G R Y T R N P S K J O P M J F S N H H M W N S P U Q L O P C P Q N S Q L H R P O E H S O I Q O Q R V P [ S K O O T K K J L Q P O M O E L P S P O J I O T I L D L C N O O N P W S L R R F S O M L M Q N S M W N S M L Q K J L U T L K F K P T P R J L O T J R Q V P K M P S O N J R M O U M S M N Q M J Z Q M G S T S K T P P T H U G X J Q U L M P W N G K O K R U X P J N W W J S L T I M C V W N O Z G V P I V P J X H L H V M P V P G H P N Q M L N Q T Q O R O L S Q P J S N N T V N S L Q W E N K S V O O J Q \ J Q X K M M Q N Q O R Q J J O W V O G N R M G M I T N Q L Q R O V J N W Q U J P J M K I P W E K R X O G J K P M M F M T M E O S N M M R H T J \ S H H H O O S R Q P J P I V K K Q P Q O P Q P P J I M F K L R V M G M O T H J P P P O N R P O N L N G Q R N S L N X M R Q T I P Q K M M G S N T O L Q P N O L J V E P E N M L R N O P J J Q N O S L R O V R O L S S R V F M P L O T U T K V V T N N P S T Q C U K V \ P H N O W J S N W V U L O L K H O R H R N P L E Q Q K O I Q T O R V O S P S T L O L L M H J ^ L I H W Q K R P Q I K M G M N L K O I K K K E S P S T G M N O R R O S V J J V W L L L O O K U M V G V M P J O H O R O M T S X H N S Y O I Q T P U T P L S I Q S R N L V J J S P F U L R K K T U U R V P D N Q N T L K V V P J N J J W S M Q L W M O H R U R T O P Q K Q K Y T L O [ [ K ] T N M K M M M R K O R J I V T O M K N S T R M Q T K P S V L N P S K J I X R J K T C M V O V U P R W K P O O H P R M O M N O K Q U P K T W M Y T J L U R R Q N O R T P O O P R K O Q T Q N S O Y K W I Q R U T R D H J E P J C L P L H W H Q O H H G L O H N L V E U V T Q J Q N O S P T J L E B K M P M N P K R H K L I N G O F K [ T N O H H E M Q O Q O S L V C L T L Q J U H G K P M X Q M Y P O X M Q I I K U N P U P M V Q M R P N U N O J L J H W N X L T S Q N R N L N K T R V F M K Q O F M P H I O U X P M M P K O L P Q M R J K J P Z L S T K T G J O K T R R N L T I M S L H K L S P H J R Q O N L U Q X U L U P H L V Q O Z I H N P S O N N Q R Q Y J U O I I Q Q N L Y L Q J I V L J Q O N V P R V R M R L R P M O J V I M L H [ M P O N I S I W K P N L N Y N L O [ S M R B V R J [ J S N O Q M U K P Q J Q J H Q Q F K Q L K P T O I H O O U L O K O Q Q N S O W G P N S N O E O H T N R Q V T R L H N O P M S T O U N X J K M O V N L N N R O L H L P L Q L L T S L C N L L H U P X O I O T U Y D P P H Q B D I J L L U U S Y O H S L Q J O I T F P N T P S M Z N G N L I R O V L U T U Q K P P R L M O R R N O O K P L I N M Q U A I P U L K [ K P S M O Q R G R K K G Q Q R R O Q J L T O P O R P K R O X P G J T N O I L K G L X P P G P M W P P O L T N R M W O L K M Y N O O M Q R O R I M Q G M H N J M M Y P Y P I M U P K H H S L K T N O Q Z N T R N P K M K O K R F Q Q I O S M K N M S M P N T Q N O M N G O S S I R O K U N N I O S Z P S J W Q I J K T O O V P J P M P N P O Z S I L P Q N J T S K L T Q Y P N J T L P U L Q W M N V P L T O \ M N [ M I O I R I P T O M T Q T F J Q S L O M W G M O S P F O P M I O R E M S ^ L R Q P K O I G N P A N M U L P T O W U K I O P R J K D O R P U U R N I R V J J P X Q H Q P O T T T S J T K R R S Y L V R J L I U G N I I N J Z K Q Q O J P Q N Q Q M S T L P K M N Q T Q P T M S N M O O I O O N S U F L X R T H T M R L N I Q N U U K W P U I O L G W L L M T W N P G J S K T I S L O U N Q V M I T V M L L Q K J W J I M P S T K H R Q V N W Y N T D L R O T K Q K U T K T S O O O T G S S Q Q W R O L S T L P K W L M P K H N N P R G F O N X J W Y O H O I N J M T L D K R Q L N L W T S R S R U N L J J L M K Q O O X N U N N H S O Q O N M J H W L S S P Q T L ? M L N P R X H K T K Q O R S R V R S D N O L N R P B O T = T J U H P O N I J V L R T S F U R M J V O P R O Q Q O P [ R R G J R U M P S I I P N L J S Q H S O N N P L K L S Z K N R M G O T K P P O P R K T L I H L G J Q L R K L I B E L G M O O V O M R