SIMPLE  =                    T                                                  BITPIX  =                   16                                                  NAXIS   =                    2                                                  NAXIS1  =                   96                                                  NAXIS2  =                   72                                                  EXPTIME =                   60                                                  DATE-OBS= '2027-01-06T21:01:05'                                                 FILTER  =                  'L'                                                  END                                                                                                                                                                                                                                                                                                                                                                                                                                                                                                                                                                                                                                                                                                                                                                                                                                                                                                                                                                                                                                                                                                                                                                                                                                                                                                                                                                                                                                                                                                                                                                                                                                                                                                                                                                                                                                                                                                                                                                                                                                                                                                                                                                                                                                                                                                                              K V Q X L S Q O Q L R I R N Q V P P R S J P H W G I I S P F N W L H H X T O Q X G R N V O Q O L N S R S M T S S Z U V I P T G O L T T Z O R R R Q K J P R P Q L Q X Y V N K C S N S I O S R J M S O Y D J P E S L P R L O T Q F H N T O Z M J V P X V P G G K K L N @ X H S T R M I R S N T N Q O V Q I I L U J O S L L U G H N I O M O Q I M P R N N Q M S J R R P K L M K ? L O O M P P U M T Q F P N O F U N X N Z P L J K B S M A W F P T O N H U N N S V T K L O H [ R K ] Q O O S T P V Q Z T ] H N P N I T X O R U N W P Q B J P [ Q P T T H J X O I G L N K Q K Q R M W L W M N E K L P P ^ U N R U G K S L M L I N L X L O Q U S O I J R V S T J M P N F N O P N O Q N N N T K N H X N R F L T L S I V D V O G L S T P R I W M J R N V J [ H O S T J O O P P O M P E T S L N Y O O K I P M P E L S Q P L O P K P F Q L V R P K N O Q W L T L ] Q Q M L P ] O L K O Q G T K Z V H Y N J L O E H L O H Q Z O Q M O M K Q P I O Q L N I Q S Q J N R N Z P S R F P N L R O L P J T Y L K V N K Q Z S P K P J S Q M U O S R Q M N N X L Q T I N M Q M K H S I P H M V M S R M M E S T U W O K Q N N I O V V P I N H K J C P B T L O T O F T Q D G O M K Q M U C J M Q O K N S R U J G V Z R J H P T K S M T S H U Q M P N X ^ Q N W J V Q U O S L K I L O F P M D N I N T L Q Y R T V S T T X C L Y L S N P L Q O R S T N M R R J E S U S C S H L P R P Q L X L U M W R O K T T S L R P O L M L E D G T L M Q U R L G P P V J I L L Q V R D W L G Q V M D G O Q L M O Q L K S F R T V O X E M V P N T K J L G N J F O V E M K T H S P M S N J K H D H T O O P O M T I G L N I P I G V F U H J F N O T R U M P L K H P T K K S V P T S S L O M M P K N R O H Q P W V Y I U V Q M W \ L G U O Z L P L Z Q L L O T K Q P J Q L Q V N U H L Q N O M F H N O M T Q N N Q G L U S K O P R L O J S R J O N N K M U H Q I U [ K T P K T J M W L K R H M K P K G Q K N J M Q Q Q V K \ M T T L R N I J L Z X U I I Q R S I L L J V M L L O P N U Z O E L Q V F Q E Z N S F Q O U L K H P Q N M I S H J R N I L U T ? R ] O R Q R Z N M D I T P K O L R O S ` T L R K N K K W S P L L S J U Y T E L N H O L K H R J @ L K M J U I Q P T I P P P T M Y V R R R J L O U K M \ R N T S Q M Z K H R P L S P K K O J Q G R O Q E Q ] ~ ~ ~ a P M S G T M C O Q V M K K W R S L H N S F Q O P Q S K I L M Q T T L S W G [ M P O L K L B R V R M R U P O Q K L R U O Q I L Q T M P M L J S M Q S U U M K P W L I P X M R L M X T R [!(# %C#t!  h X V S Q L S T V O M W N S R F U J M N P G P M R M P T L U L D K O N R R H U O U O K O R U W N M S N R Q U M W N W P I P E A L T X K T U S H K Q O P U M S T O D J P L I I H O O [ ~#;+~2N, #( ~ R J E L P P K Q J N N Q F N P M O N P N Q T O M N S H J N V U E X I U R S P O S N R H H I K L T V T O F S N P V M I J T R S I I P U R M P O R L J K O R P X R P J Q W N N N N M T ~%>1~<R2~%  ~ Z L P P L M E Q G V R O M N K E O N S T I G M L V K U L P W R U L G P S Q E Q O P S O O S K R W L G I L R D J T L P N V F O L K O U O K ] Q P L V I N N Q O Y S Q K S P O S M V ` ~#E+~2~+~#Y ~ T L I O D H G Q P Y F T M K E T Q J P N M P K G O M Q W P K U S M S O X K R J J G M M P I J K J [ Q L M K G \ M K J M O S Q M M M P O J R N Q J E L H N N E N P R K L O Q O N O M ^! #O%9#`!  \ I P R J U J P F \ N M Q K I W F R P T N P S J S P L i ~!  ~ l K Q L J S H F T W S T U N L L J T R Q S O M M U W R P U R N L R L R O T S M _ P M S O P U S J S U R V Q R R O M L P N j ~!  ~ R R T P L X U G I M J I M K U E R N W Q I M U J T L S h!E#~%~#~!9 j P T K S W O K O J V Q M Q W T G G P H M U V I U R S O N Q Q N H L L L R I Q O W L M N P W U F J R H S P N I F V N S P W X T G U L I M L W T O K S K J D H M N O Q O L O N L K H O ~#~.L5~. #~ ~ Y K Q T [ P I R S a X L ] O S M J O S Q O N L N M K T I K N N V R Q M S O M V T J X P K O T L O Q K L I N N R Q V T T H N R N S L E U O S P Q J R S L P S O D K J G K X Z I O V V! & 6 A 5~& !  T S I R P M S S [ M P M W N T C P Q K C Q W M O S S I I Z J N Q L N H O O N S U J L V M N P K R R P T I J M O I O N X K I L I N O U S G P Y L O J F L J Q R N P P N K M O R O M Q ~$ . 6 -~#~ ~ S O O H T Q K M R L L J L M Q [ O Q L S I K H S Q Q T I J R M J V M R M V J I P N K Q J W Q Q O M K T C H Q M P X S K M M L F E I O L V O N V O H U F N J S F O M N I O J J I X X d!)$ & $ !> a P L L R P Q Z Q S M M H I Q U S X L P U S L R P S J L O M P G M M O J M M M T P K M Q R T T L R K M P U N P G C O X M Q F S J T M T R O M T L X Q L S _ T N P S Q Q O I T N T J O U l ~!  ~ b P W P Q F H I M W J R P L K S U P U O S Q R F U K T G P O L M H Q Q X U T P I L Q J M J S U R G N U J L X M R V R O P L Q K Y H W Q A K V K I U T Q H V L O N N S O H Q P K W O N M Z W S ` T W X S H U K J R P N R O I M O L N U X L O Q Q P Q N M J M Q L N N O P M K M T N V N N M N P M T I N N P X S N V B M I H R I O N V R R J L R O N N Q U R V O W K P F G M M H M K O G N P I L P N J I O M S O K R Q P U X W K O X E W I O J B N M I F H O Y G K N R J M H B L Q K P Q _ L Q H S Q R N N T H N O M P \ K I M S C S M K F N Q P S O L R N W U H M W I Q G S E K U T M S L J R J K N K I L M I K P P E T M Q O S N S M P N N P Q R M I N R L F K P S G K D O O Q Y P M P S K J M M P J M Q R N K W O M M B Y W I L O O P V X S I P T P Q K M K O R G O U \ L Q M P L Q \ L O Q G W R P O I R G J Q M Y M O O O Y L O Q N T L V R J V T U T K T P Q R M Q M K N G M N J L P R R Y U R P V I J O Q G P T J T P P Q I T W X M Z Q R X K V P M Q Q S P O Q V M S V R I K I D R N E L P J R N Q P N P M I O M T H W I Q K S P H V P U V P L R R L Q I K U L Q K P E M M I G W R M J T M T Q J O M L Q V Q P P N L O P O G K O I I U G W U I N T K K H U Q O N M K R T N J M U V K D L S F N L Q U S P L P I O M K K Q L R J E E G X D O K X W L K Q T N R L P K T L I E T S O S O F Q R P I G P T L G Q R G O M O O O N E L B K P M K F O Q N E S O V Q I P M J Q S X L Q N N K O U H R M Q M V T N S O L W B N T W R U X P S L Q R Q H M L P M O O O M P X V H K O Z L P M T M M P B I M P N S N T O O M N O R J R Q R U L O K M S M P P R R T M R Q O S K S Q R N O T G Q P I S S N S O G H M Q I G L Q Q R N G K I O K K X K P S O T X H G Q Q N N R S P N S L H L K L ` H P N L I M G V R J P P R U K M M H O Y R I O L M H G G Q L T S S M U O O B M F N K P J K I O H Q L R M W W Q R G T H J J Q Q M T P P R X P U L M L U M D N X J R S R T N O T T O S Q M V I U R M T V O L I Q K O O U O Z N N T O R M H O J N U K I Q R Q V P E N T E K S Q M J S R Q V P K X N B R Q R Q O M M N M L M Q U M W W O M P Y T R F J P I R M P I P P K M R U L O Y O Y P R L P H I K Y H T R U L Q H Q T Q T R O S S R X J G R M G L O S S O O P E L J O S S Q M M W Y I N Q K V I R G M W R R S N O U Q X I R W K X P H S N P O = O K U H K N O O S M V U T W K M Z V S S L H K N P B M O Q H N U K O P U P D O I P Q D H F E G N G W K Q J R Q S V H S M O S P T L H L J R K R K U S N N W M M O R Q N P K P P N N C K O M R T I L P O K K L M G T U O I P O J M K W H S U I H M M U M Q I L R U T U U P P \ I O R U P Q K U S W J N R N J H S T Q K P P Q R N H O R I V U S T M L O D I O M X P O O Q K V H U S L O L I V S M G H M L _ N G T M P Q I P X L M P U S T U S H D Q R Q U H N Q R U Q T F Z V R M L T Q M Q W T M Q Q L W L O K H Q P J U J L X O J Q M L M G X U O L J K S K X I Q G J Q M I J I Q V J T I P N J F Q N V Q J S N S H W V R J N N U L Q O S K M J S U D O L Q P N R N S I P C T P I K R L K L G M P H T V N O O O P S N L T J L P Y S S L K N W O N J D X P L T K P E R K J N P L T L P N N M T J O J M C X T ] V N K R K M Y > L N S O I R M V J M S M J O D N M K I R R P T T O R B M D S M K O R M Q N O R U P R K Q S R L J G M S P K O P P I U Q V T S T R M K L N G Z Q J G O O M N Q U Q Q M M H T N U T K O R P C S Q T M I S W V U P O H W P X S K N O Q C [ L O L V J K O Q M W Q T T L V M P P U F L Q R H Q P W S R H Q T S L R T M P U H L L R H O O V N T O K T I M S J U O R O Q S E U J P L N W S I Q C S T L U P R I Y S P U U O X R V I T J L L I ^ M R M N V J U D O N M S S P R S P O Y T S U V Q K Q Y K E L E M V N M T O M S T V P U K M E I T F Q U V O E J S T L O W M T L S I M O Q N S K M Q R S W N P Y K H T H N S M U M M E S F P J L N S U V L S L O O X K M I K S Q G _ E O G O G Q V X R Y Q K K U L R Q U M L I N I R M L P U U J I P J N N P S F V e ~!  ~ c Y P N T K W M M J M S Z O S L R I T K U L L N O P O L N O H N M L Q E T N Q Q P S P N @ V G R M W H Q J I L M S R P K M N L I N O B F U M M P K N U Y T N R P M K N O Q S Q U T L W g! #~%W#o!  b N O V M P V I S K Q T I S M S I R R H M P J N O Q J Q U L J D T Q L R J T O F N K S Q W U P F J P O D O e ~ ~ ~ X K P P P J G S K H T T H Q R O Q [ Q N J G L P O M R O O H K N \ ~#]- 4 - #~ ~ U M P U O R Q K M M R S Q Q T R T K L K F M Z L O H J L Q G R M S N I Q G U S P L L O L P Q N M L J O _! # $~# !  c P X H Q T J P K L T L V O L R S T I U N R W P L T F U P L Q a ~%<4 ? 4 %c ~ R K P P T M O M K V K M H T R O Q O J T J M A L F U T S O N M T R K G O V H V I R R N U L K Q Q K Q R ~# + 0?*~#0 ~ J R O S P J K O O J J S K L J S B H U Q S P ` H V Q T O Q K O ~#~- 3~,~#~ ~ J M W J O U I T M K S N M P T X J I M O P N U O O O K M L H W I W Q X W N S N T Q N O R X Q Q U P O \! $~0g9~05$v ~ N U R I H M T K L X H C M O O H S [ M O D I H P L M I M P M U j! #~%u#X!4 t X J R U X K P B F R J M Y R P N S P P M D N U O M U R N K N D Z P S S W L L L H V K O X M P R H N X K ~# *50W*l#  ~ U N P J R I Q M X R V L M M T P L S O M G H S O V M T T N L M ] c ~!  ~ q L I V N J V U X Y O V R K O M M T R J S N P Q Q T L O R U N N U X P K S K O L U W W K O F Q O T R N V U e! # $M"~!  d O R M L I U I R P F L T R T U L L P I K O W R F F C L I Q M S N I X [ Q F L Q N P R M R T Q P U U F V V N Y U M F Y P Q N D I Q J N I N G R T P L X U M U S M O L Q I [ O Q N W O F ^ ~ ~ ~ b Y G X D O Z U Q J M M S S M V Z U T N R M P O U H Q V J M Q I L H O O K Q L N N N N N N O Y O T M F K V D K J W L Q Q K M L K L L Q Q P T R Q F I O P T U F Y S C M M I T L O T Y H O P N J O Y E O S U U K N K T K J Q L L O N X I L P L M M V R M F H S N D S L Q Q R N L P H P T U G N L K P J W R O P U T K X E U M K L U S Q J H Q Q P T M O P N Q I I M Q E W L U X U P N K O O M O W Q J S U G M R I M W O H Q L N L L P R J U K G T L R S Q ^ @ Y M T H R V H L K R S K F Q R O J Q O R H K Q X S J N R T Q N K N T X Q T J Q Q R K D L Y G S Q M A K M R Q G M Q M L I P T M O T K K S P S M R R S P L R L H N W J N U K Q U H X S N O U P U S K N R L N M R P P S P P S J H R J L S N R H Q T R L J I T Q K M S P L U Q R Q J S N I L J P H H O G S P T N L N S I P L X N O S R K J L W M O L Z P P W I C T O L N N K P M K T W D N P M T N P H K N W K N O N K S Z M Q T B K N S G L O Q M O Q L J P I N O M M F F Q Q S P J K S X P O J Q M M D C I K P T M J R R U F U R V X L J P R M N N S N T S O M Q K Q T K J G N Q T K J R T I R S U ` N M S J N V N R K I U S H G L J G L M G N M L P U N K M Q M Y S Q H P R Q L F W T R I R R N N Q K N S O R O R X T J R K K Q U J Q Q L N P K P P X M S T T Q X P M V N U L V N K P L X L L N Q O R U J O I W U L K M L I Y O ] S P P P N P M J R N O U J Q M M Q G O C T M T K P U R M U L O P O J O Q F N I O L Y W V U P N O P P R M L P I Q L X V R R E N Q V V S L I P S G N R M I X N L O D F O R H R F L R M S M L M T I N C T S P L U W R H N P P W S P N P I W R P T P [ Q L Q Q P P P K Z Q C R E J P K J K R [ M M H J N K E Q G M N M V L N H S M R R M P K P M S R Q M M M L Z T T R U I F Q Q L R N O N N T W U P K T P M J P V M H H T F U T Q M V T S H G L V N O D M J L R R U Z I I M K T G N J N R R R P L L O J E H W N D N I Q I G L L M Q L I N O D M N G U J R U W Q O Q L K Q V G M S L N V N S R N L H N M I R I N L N J P Q R D M M I L I M R I N O J K I P T Q S L N N S \ W P O Q L O O X M N Q L M R W O S K S B Q I T N K Z O T T M M M U Q L N R K M S W K L R Q I E O O J K J S R O Q U J D S X O Q K P L O Q M L T R T H J N P N M H I L U K M N N G G M H W Q O N P S O X O A N Q P O Y P X N R N U Q H M T O T L Q G V K S R I F N T V P O N U N Q P K O J I N R Q W Q N Q N S E V S S Q O S P S R G R T K O K O J V P L M S W N L Q P K R O M Q R T J K L K P N P Q H L U Q X W S T D O Q P X N M L Q F I J K X L Q M S I J G M O V R R V S O G Q P I V V Q W X I R I O O O C O T M I X Z P L K R J G F N P P R R O P T O W Z O O T N N I N I O R G G R O O L J K Q L O P J Y P O R P G T P P P O T X R T L L N K K P M D L E E J P N D O J P G S P O N S N N R K I Q M N P K V P L O P L Q L V U H L R J H V R T H K O I S M O N L M P M L X S H L W M N Q V U E F J L S M H H M S V U K P R P S S S N L J S S K P Q T K R [ V N J L Q M J H I N E K P Q S V S G K K J T J L O N L I I J K O R W I P P T F Y L L J Q R P U T O I P M B K J G K P I T W S T K R X O Q L Y L H X N J N H S G T N P M K T O K T L [ M S N [ O K M O R S J I V R R M R I S P S N N R P M M V M T S G U I N I T O X S N N R I K S N P T P O L J L X N P V T U T N W S R M L F M Y N V J M T R O S M L J R P P Q K S L H U X P L K K H N K R I H Z K N M J J T S Q N N J Q S T K K E P T M C F L U O N H Q T J I S P J N T E H H R M S X F R K K P J E I N X S O H N F N O O U S O M L O W Q I S C R N Q J P S K ? T H Z M O N T O R I W T R Q W O R L I L O P H W L T P O S L O K E D J Y U N S U W T Q J N V P Q Q I K U S N V I P N P N O L L A O O T N U Q R P O R T T K R M J B J L P L K Q O K L P H V J P T N P E O M U J J R Y P O P N T [ Q N M H L T M R R V O Q M U Q N O R O L V F S R H N V O L R P I Q M E K N F M R K P G F L O N M O W F Q M D H P V B O U M M V T Z Y Y I S N M \ O P L S K O N Y J P P K L L I N R Q L K F W J N Q O I T M N P S Q P M R M M J M M R J S X O O Q P F J O L Q L T M P F L U G U N R M T O G J M V I M N H P T T Q S U X P O K H O R P F O M L U I T Q P U O S Q S K S P M U E K K F V O N O M L M Q M Q K U S Q U W G G X K Q N Q R S S O S T N P R M Q R N R Q Q N O V S N L J I T H T P N T M Q Q T A P L R O O T P S L S H H K M R T P M H Q G W N S O I T G R O L L S R N O K P L R C H K N K N G K J N P M L T S ] I N K O U S S G [ M T J K Q F H L M P R J L R O S J U M Q O X I R J V K Q R R O N V K H O P H J Q S N O I S J O I P R I L P O O Q M N R O H V T J H N U M Z G O K I N D L O P P Q V I R J N K M N U O T P H J Q N R N U K O T D N L T I U O V I F N P M M G S M Q V N S G O O R J T H I M C Y