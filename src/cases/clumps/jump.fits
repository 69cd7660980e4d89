SIMPLE  =                    T                                                  BITPIX  =                   16                                                  NAXIS   =                    2                                                  NAXIS1  =                  160                                                  NAXIS2  =                  128                                                  EXPTIME =                   60                                                  DATE-OBS= '2027-01-06T21:02:10'                                                 END                                                                                                                                                                                                                                                                                                                                                                                                                                                                                                                                                                                                                                                                                                                                                                                                                                                                                                                                                                                                                                                                                                                                                                                                                                                                                                                                                                                                                                                                                                                                                                                                                                                                                                                                                                                                                                                                                                                                                                                                                                                                                                                                                                                                                                                                                                                                                                                                              I N Q P L J P S R S N G S W K T T A I O T V U R M F T P K Z N W N L J V R O M J H S S U ^ F V R Y M M N T R M P S L P Q O T H Q R E M L O X N T N N T B S T G U Q Y N O T U O O G J O M L L M P O O H M I R O N K L Q N P Y N S N N M M F J R O N J P J Q T J P M O Q M Q L K W G O N F P L N M J M N U J P Q M N R F E O Q X N O O P O G O H N K M U X L J S M F P T Y L M L K K M N E N I P Q Q U O N R S J P U G S G Q T S N M S T I S G S R L R P E S J G I T P Q W L R U N O M K P X L O V T S I V Z X N T K O G G N I S H L N L Q T K P U M T T P R X J S E V K K N T P L Q H P R O L G G N T O R I J K P J R D I O L D J U R I U Q L O S K R T J U P K Q R H S O K W M O P M I O Q O I I Q N S H P M J I M I Q O S P O K W B N K I M Q T G N X O P X M S P N T [ O M L Q N P J Y M H G Q N C L G N Q J Q M P L Q O T Q N O Q O O P V K P M L G M N R S N D G P O L Q S W U Q T Q R X L Q O V N R N O H R P Q W F I N R N P N O ^ T K V K U Q V N O S R P X G K N Y Y P X K Q I S G S L L M I K R P P O K W Q J R Q J N Q U H P S U N O S O R N U H H S S T P S P P O R Q J X Y N N U D R V S N Q H L G N E T S ] X S R K N M O V N U K V L L J U U L C T I Z P Q K M N L Q W V S U G G L T V R G N S N L Q R R N N S K Q Y N Q L V J L M J O N N U E P R C K N F K J O Q F M O T S = R R I H Q R U H J Z T M J O M P L N K L Q N S I T T O N Q S U S L G M U M G H N W [ K O S D U P J H T S M Y L V S M ` Z N L P O L N T P V O R J R P O R K S N M N Q L Q I L P K I L T K P G O R L J G < R W I T N O Q L I K N N O F K M N N P M H Q M T N I L O N N M H [ T E S M L R M T R S J T U O F O J Q L I O Q T E M R O V M O Q V S O B M V M U J O I J V H M P M H O F W P G L D P J M P Q J T Q K K H N W P S M T H L V K M R H P T G ] I N K Q H S P H J R T M M F F O U H S G L P K O K P T O Y T L J N K P Q O W L L S K G Y N Q S O R N O X \ J J O M N O R H O P Q N Z T P L O U M N M P P P J M I H E T M M K R Q Z O L K L K I M I O H M H Y M O V T J R P E T X Z R K O L L M Q P D M K O J J Y O O P H F N L P H K L F P K O E L K K I T O P F N R Q Q I L H K X W I K T N U J J M R N S S E Y T Z K E J Q H X R [ O P Q M L S N K T V Q Z L S P G B M T M Q I N M I V U R I U A S B Q L R R Y T L N N N L K V L S M D T N L P L ] L L O O S G Q Y M Q U L N K T Q N Q N N K N J O Q S U L S R R G V F O K T M \ O M N S J L P R P H ^ R K L O M Q N T N S Q O S N N O T O O V O U Z P G H I I S N R P H V M J J Y P S L O Q W U T P W S P ] I D Q O P T R K I O V K O W P G S Q Q U T Q I M T C ] M F Q L R N Q P Y P J Y W L [ S S N O R N G D J O W W O O U F W N M T Q N R Q G X N Q R S L Q O K J S N M P S Q X O M J S O Q P P O K O Y N T O Q H G R Y Q K ^ N N C S P Y M T P Q T H P Z Q K F O R X H Y H O M T F B K H R U O Q Q H P G G Q K N U K L O O O P W S L N P U U E W J P Q K P N R U J U O T P J M M N M Z P K S J N R O P V K X I W N S O R N H X R S U O K D M R M G S O K P B T I P R T N J X R N T O K S T N M I L J T S S S K X F R O K K R R W U C L R M T V L J I W T L Q J I Q Q K \ D E T C I O Q R K M H X Y H U I J K I J L Q I R S K O I T O S P P V L H Q F O K E P I N V V K M L X J M G P F W N M O T V V S M M I K O R N S W R I S P P V N R N K T N K Q O O P L R N T N I N W Q D Q G N N I W Y Q L N Q N P N I C P [ M M N P Q Q O S M P S O L O T N X L F L S N Q J R P Q P T S L Q R Q L P P A G I P Y W L R N J H G G S M J N R L N S T Q T N S K M P J V X J S K X J T E J K K T U O L N P M O O P V J H K U T K L Q O R N I Q Q L O M S L U V N P J L M N U T [ O Q O N M V S I O N O X H T R V A M S U L O U W R R P N R H Q L V I [ Q Q H R S R M J N U S U [ N Q K M M G S Q V P L X R S J O O H K S M P R T I V N G N M O H R S H W R Q G J S Q V I I P K S N P P M J K Q G R N Q H O O N N V I N U N R H T P N V T L L O F N M Q Y H R J H Q U I V O N T L L K V L R Q L K S M X S T P N T Q V M P K N E L P M Q N Q L M T N S O M P R H Q O U Q S L M L T R P L R T O E R Q L P W Y J [ N O O K K O R X D P V N U M X P S S T Z S T R K P W M L P O O Q N N S I W ^ Q J R P J H L P Q S R V L P H Q I K K J W U P N L S F P S U Q T U T K G E N M P T U ` V K K L L N V K T L O J V V O H N M S Q T T R Q P H W K P N I R N K K L H I K P M Q N K Q H J K Q [ L T L T M P K R U K R P P C P G T S X N D O J K N P R D L N K K K J R M Q O M O N K U N I P R C M L M K K P S H K J ] P S R O P M Y P J N U J M T Q M O M N N H N P H T \ N O M U O J I R O S B F U I K U S M P X P K N H U M L O M M R Q P L V U S F M K L P I K K T J K V O W Q M S V R R N P H S P O H U U N J D X L V O O M F N O G F G R M E Q O G M P W L K O V J R O P O M J W Q N X R Y V I U W P M S Q H M P S S O S S T N N R P P U Q N K M P P L O R F M H M S M H M Q P O O O O J O L O P H N R Y K G R O J Z I R O U P U Y Z S M R H F L D L U J F T Q L S Z H U U M Y O Q Z R Z R F P U U T K N L R J P S V P M H O S R L G W I O P N S H U Q L P T K K A G P M N R N K F K L M Y Y Z S O M Q K T W T R I P Q O J J X L K H K I Q R R Q N N N P J W K Q T Y E J Q P P M R P K S J V I M Q N O J O M X L N P J O S Y Q Q N Y N D Q S P L U T W Z M V M T L M S H Q Q R N Q S L R H N Q T J P R L R N P P P Q O I N M P O M J P T S U I U O J S K P D N S N R K G Q H N M \ Q M G P T V R R N M N I \ S K I P Q q ~!  ~ u ^ P I G K H J N X P D L P R L P Q N J N L J X Q Y H O T T S L Q L P L H O Q W L M K I P T R K J M O O F K G K K Q K U H B N S H I M U U R N M S N L M J R K Q I D K Q M S U M Q S ] N U U I P R M J [ N P N Q R J L K N U K O M K N O O K U K O M N T N Q Z N L R M J U W M O N M N V X K P M N O V E Q N V K K S T t![#~% #j!5 y N D R W M Z P W N M H Q S J W T V L N P G S T O O M S X Y Q L H R Q U U M O M O M S N P N T R O J O G M M T P L Z T O T R N Z R S X F R I S A N X S M X M S K D P M Q S N h ~!  ~ a J P V U M S J I G W L S M S D I O M U Q N S T S J U P W W I J O Q L V Z Y V L V O S S P I S M R Z P N J T Z R I P R N L M N Y ~#K*C.{*.#a ~ O W S H S M D U J I H Q M T R K H K S X H F N I N E M N L X R U M W V N O K P T L J N X J M J P K L Q H Z b W U O N P Q P V N Q R S X M L S W N N V I F I V L K _ Z T K g! "~#~"~!# t J S K W P Y I L M W I I M J Q S W L N V M O N O W C N U K V F P q ~! !  ~ J T H U P Y M L K P Q H P J U M W R J Q M U L U ]! $~/ 5;/ $~!  ~ } z X T R N P N Q I N F H P P I T N Q O S G T P X Q M S J R L W J T N E Q X Q M K U L N L J H V L W ~! ! !  ~ Y W M I W N R N T L W W H V N L T U O P Q N S P D Q R Z ~"~( +~( "~ ~ Y N X V T R L X S U T T P S P E ] O L N R J L Q M K N L I X T w!m#~%X#~!o w J I P W K R M M P R I K L K G U P N Q Q M S K Y ~#{*~.~*>#~! !Y" !R ~ R Q E S U M K M R P Q M V Y K I N Q N P J O U U M X M V O O V L ] N H L K L G O X T U T O P ~!^$;& $ !~ } Q Q N K R N H N Q F P V Q M T W S C Q L V O K N V M S ~#~+Q0y+[$ !  m ~ \ b K S I O H F T R K N Z W T Q M I L U Q G M X L N O Q S ~$ +00)+z$ !  ] R P R E R O H M L I P M Q K U C L K Q Q N I H y!F#W$~#Y!e!~#~%A#}!b } R N N P R E J O K P N R L R R F U W Q M J K G M L X P V E K O T T ] H S Q N R V V K N T T! $,,~2o,`$*!  b Q W J N N S T O Q X K S Q T Q N L R G L J O M M H S ~"~'~+~'~# ! !&!W!0 ~ V R G N Q T Q J R R S W V R X V F X Q Q J L T K L ^ Y! %W0m8,0/%~!  s ~ ~ d S U S P N O W Q I I W D R T D H Q N E N M m ~!  ~ ~" % 'D% !~ ~ R S N W V T I P O H Q U D M Y Q R F O N O S W J G N M Q J P N Q L H K O L L M O P L N O _! %~2~; 2i& !1 ~ ~ ~ b T K I U O N L M K G U W T S J N M R T W F L H h! "~$ "~!$!"# $ # !  n H P P E L U U G O H U P N M P M V I P N K J R P Q Z ~#~+j0~+ #~!%!~" !~ ~ Z J K T O P R U E S R O J Q M N T R Q W Q S W Y S q!R#~%>$ !u p S M N P Q O W M K L K O J P L I U U P O Q N W N J J X W P G M N J N P O U Q O U K G \ N W! $>,m2o- $ !T!~"#!~ ~ a R M X P K L I M Z R O J S N L C G Q J N O N S a ~ ~ ~ ~!~$ %m$ !~ ~ P Y V Q L V N Z O Q O U Q R Q H I W J W P K N O L S z!`$ %o#~!~!~$ %~$ !z ~ Q F O O Q M N L S V S N R N I N I N G W D T R P c ~!b" !N ~ Z L V U M N R P Q D K J J M @ F W M Q W T S S W U T W Q U U S N R J M F M Q J P N R V O O K ~!u$ & $L!~!~$[&D$j!~ ~ [ N K O O I L O U F I M B N K R F R F Y O O W X X [ V k! "~$2#$!  \ I O G K H R V P M P M R K X I X P G N R I Q I U S U N { ~!  ~! "(& (*& "  ~ P I R M S Q L I R L R M O K E R N M M Q M H T T T ] n ~ z g L N M N J P K K Q S P N O Q Q N Q R F M Q O L O R F L Q A N M I L R D Q P P L P M T D T M O X } ~!&! ! "6&W)z&W"  ~ [ O N O P R V Z T L O R J M O Q N M Q T T M W T X U O O ~! !k!  ~ Y R J N M P I J M P R R N L J G P N K J M V P H Q Q Q M M W a Y ~!~$ & $ !~ ~ N J R O P O Q P T T M K L W K Q S O G L P Q O L J X R X J P R J P Q M J T Q H R K M N U Q L N P O Y S L H O J R L O Q M S M T R P S H N M H U M T ] Q O S R [ j b z!~$~&B$~!~ ~ X U T P P J Q T N O M P R U E S F X N R J N G E N R R R i \ u m Q U O I M Y Q P G P Q S V R L O R R J O C M J M N P Q U Q D P V T ` ~!T" !^ ~ ] H > O R Q K R Q V I S O Y U K G T I H I K N T T O L I H P Q Q I Q L G X L J U Q I R L N J R L B J S Q P K I Q N N I b U S R P S F J S N R N O L S P R S A W O J V Y ~!~"T!~ ~ a M Y Q N O F T Y J Q S H J P R O O O M J V J N J K L Q G C L V V N R S Q P Q P M N J N S R O G G P M P R Y O L U S K M X S I [ P N K ^ l ~ u U O J K T U W R T V U I Q J M S P R T R I M W U N N N F W O S J M U R T R M S J H V K H H O I J I F W P \ I K Q W P H X J E L Q K Q H T C R M Y X N C N K Y O P W Q K V ^ r ~ t m N T R I K W J Q R K O I K V K U O F P F L T K U L T R J U O I T L P Q X A Y J O M I P M L N I O P P N N X L J N O K Q Q M W U W K I O T V Q M O S W J U W K O I O M Y P J M S N M H Q Z X G J S E V Q T U T Q W U J K O M U M ] M P E E T G N J U L R T A M L Q O N Q P L M R P M S P J O L M N L V I S N S P M M J R [ S W L O L M O U P S O S W F V Q T P I I H K T R L N N Q K S K P T Q O L R I N Q L J K P L N N T I R I S I P R R R P O I P I L J Q I L P H Q Y V F N H L Q T M H I U W I M L Q I K E E W M K T O R M L C R G Y M S W N S P N W P P S U T I O T L G L J N K R H M O V L S U T I F O L M M Z O S P P N O A P O P U F O Q N Y Q U N S Q N I Q M K S [ O I Q P N H P L L F V T F G P Q T Y O I W J M O Y S O M O S D M O D O R R M P O V I K M N Q M P Q H T N I J B K X N R T M E P \ P E S O Q R J S Q O Q E O Y I J O O T O L Q K G P P K S N M M S Q U T L N I L K S O H L U O Z M R J T Q M H K X V I M D L L V I P L S T R L N I P N R R J Q K L N I K M T L P G S J U N F G H N Q O R ^ J Q L O N Q M I D M O E U K T M ] F O X N Q O S N O O I U E N B N P N O O F K X T P K D E U O X T W M N M W E O I O L O Q Q E O Y Q M M L O I V M R L I Q S H E T W N @ K S M O R S N L Q T K T U L P Q N O S ] N Q M R M M R M X R E G T R Q V R P L L W K Z J P V M G D J R O N S O R K T P N T Z S M Q O D L N K U Y P N U O [ P P E J P U W H O P S Y U P N H Q Q I S N T M S J P O S I P S S T R P N N D N N V C H S M Q P O I U O P N U W G S N W S M J R L O N G V I W S O Q C K T M O Q P M P R N I Q Q R J I T I R J O O W P S M M U V P K K V R R Z I R L L \ O M F M O I E N G R S Q U N Z Q F P E M U L L K ] R P O R L M M I P Q X I X I P N L Q N ] Q ^ M W N R C P P L Q D K H N O R Y N S C R N [ J P R F N I U R M V R K K J N N P P M P P N P S J M J G P G T F T P V S O I P Q K S T Z P O N T L P Y Q P S I R R U J D V O O N F G Q K O Q N H H K S L O Q N O K O T R T P N Q Q J K S N P M I N R Y I P P M N M K N V O I D [ L N O M I S P Q I O J Q [ T U P P Q Q W P N R M Q L J T V Z O O V P K J K Q V J T V K O X V T N E I L O M X Q O N M P V M M O P R V K O W Q S X I Q J E M V T Q J N > S H N J S N N P K L V L Q V J J L S R P V O P J P F L T R S T V D T K [ N M [ T W T R S O Q U R J R N P G D K K N L T S U E M P G K N R Q Q W [ K M N Q T N M O T O P P L O J L X P Y M G S V V M N N N U H N S H W K U S M I K @ P O R K U P P R P O H I S E N N G R U R M T J Q G O S P H L Q S V M N S O G D G O U S Q L M J P Q T Y R N I U Q I W S M M T M Q I \ K O I I M S O M I X J S K L M N L P P K L U R H W P N O N K Q Q O O O F K J O E R R Q N M T N L X W N P N O K K L O O M U N Q U R T L J Q L L R Q S R U J S T K P R R G H T J R N P X M T T M L N P F U C L W V J J T S Q C H W N O M M O K T V N G S V J Y R I P I J G U U S T E Q U Q R P T Q N J I O J P Q L N S T S S G P W P P F I J R P X Q Q W K K R H [ M Q P K S Z I Q L U M M H P I ] P M Q N M H M O J R G H K T K M O K Y O P O L S S G S M L K J M K K I U I N N P T J T Y P O R M M O U H W H P I S P H F V S X N P M S P M M T O U T N N M O L O M O O K T M D O J T U V Q E J H P T F Q S M L R M X Q L O H O J H S L O H M P H N T S T L R R K U E _ H I N O O Z O V H P V E S E Z S P R O I O M S W N B K V N V K L J P U U K Y H N M E V G Q J M Z I U I S J S W S E M L V P S K T L N N R J Q Q U K Y K R V B L K R P R K ` S M O V H K J O S R O N J R P K J G P G K N T R D O R Q Q Q L C E G E O N J R ] V U L I K _ M X Q R Z F T J [ Q N I P Q I V W O R T N L K M U N T J T L V M G N K F Q V L U S K P K R R F [ O S S G T R G P P N H I P N H P R Q K R Q O M O T O P K M K Q O T \ Q P P G O R N T P M Q L K K T T K T T K W P K J N H H I P O T J S I I P N O Q L O T Z J Q K R V M N L J H R O J M O P L M N H O F Y T T J G U P M E U J N R L U I L N M N X Y T Q P L P N V [ J L L L O O W O N H M J N U M N K G J U M K R K E Q P R K X R R S S N O X K J Q S H L P G Q P O N N U W R T N O R P S W U T I N S P I R Q J O H L P O R N I F L \ Q P R G R L J M P J M N O(t%U O V W H U M O M M L P V J S V V N R H N Z S K M Y Y E O K M M L P M D O Q M E I B O P D K U F J C M Q G L I M Q R S U Q S Y L M T N I Q I H L M X J J I K U N Q M F N U M U N J U Z U I K W J O U G H R U S U N Z L N N R T K S A T J N M K L M P M N R K R P Q L Q K O U J N \ ? V Y W J S K K J L T K V O X O Q J O V [ E$L#0 F H G E H S M S D O N M I M O M K M N Q R N K A N L L Y O C R O T M K K K L K V U V M R I O P Q L O Y P X X O N Q P L O J Q L W S G T a L O K S X Q K R P S K J O K N R O [ K R I O G W Q V W N O E J I G R K \ I I S R T U O P P P G O P X L K T O H P Q N V N I J W L S S P X Q O D W T B N K K L L O J L P H I R Q N X M H D I M N U [ E V P U M K I H P P L P N V T J V I H T Q D U M I R H R N H J L S X N Q J R H U R Q K X X O F P Q I P Q I N H P J P N O O J O U Q O R N I N P D J G R E J G V N V Q N O O T M W H L M R F I N L D G Q N E O E Q J S O Q M R T R J R N [ R J M S M O M N G P L L Q Q L R Z M Q N L R G M S Q M P M Z N Y H L K T M R L L J Q T M P M Q R I P R H R P N S M N N H J L K T L L Q Q F S R R K M N P H O J G K N H D C T I J K N M P O S R P G E N R L Q Q O G N W D N X H I V N J J W M M P L J U J I S T T L I S Q R O M N S D P U O Q P R K T L K R Q J O O H V L S J I P P W J P Q K Q _ O R N F K N R P J Z K U U R L K N U S L L M T T R U N B M Q Q M R T K K U R P O T O I R Q S Q K R U O K M R O R P Q M G M U W L P L T U J R M S Q O T O R L K K M O O O Q P W O M P M O L O N K T M C T H O U M O N Y K J O H R E O I M K K W K N N H L H W I N W W I E O M O U H P J L O U P J Q V Q K H C O M T O L N M Z Q H O O P T I U V O G V V S M N I T P P Q O N O R Q K N [ W T R E W Q O L F P I M N O J R M S R K \ O H R L N S E O R S W P R P R R S O K K X O J L M U Q F J S M U P P H [ Q M G J Q R O S T I R S M H K E M M O N G a O M P M N V R T K U O H P M R S O M H S K J O I T N S P S I R Q I R K M K Z J J Q S O O X R S D O Q O N K M N Q O L L M O L O O T N T V P X Q W M T R _ R M P W S Q R O W W U Q N R L N G T G H K M K H T P R Q L S Q U P U R L F L F L Q N L M G K F S L R Q V R P P Q Q K V L U O Q E L I N Q Y M R L U V T I F I I L V N L M X N T K K U L Y G Q S J Q O N O Q K Q R J J K R J R H S J R F Q T K P I L R J M L M P Q R O T P S G M P D Q S O S O P N S K S R S H O E E U U Q U N L R N I M C H H P P K E U M L K L K K O P O N O G O W P T I R R H L T R L I Q K K N P P V Z U X P S O T N G V M N L V M N I P G J T T Q I J F S H L K G S W G U M Q I R R P F K N I U Q U O R M G H R Q G M Y V W I G R O P X N T F J F L V J O J N N N L W P R I G G N I T R T P C N Q I U M G J W N D M V T S L O L N T T J J R O I V S L V M H Q K P N U L L G K P Q W W K M L H R R S X U P V K V L H M T M J O L R L N H P T T F N P O L P K Q G V L I I V J O O J J N R S Q F M T M O Q N I T Q M O Q L I R O L O J S U H X M M L Q J J J P P R W G L O T H V L E M M W Q L T O F O P M Z U H G T M O R G Q \ L S N N H Z O L L I Q N R V R R G N J G J T N Q H R K M \ X M R U R L P U U L K R P I P P T K T N N P P R N M _ S G K N M H Y O S R D T G I M T S Q V N J Q N P R R L K R L O S M U N T P J N O [ R J V V K P N L N N ] H R P R K R L L B S P Q P X O R M P L R [ B K I P R J K F \ R M K H Q J R U O I U T L P S N Q U V K [ P G O W T L V J P K L T O T H R O L M R S N O T G Q N N Q O J H Q N O N D D P I N Q V T M R O E T O Q U O P T J V H L H I U T R J I J N L P W P O L R L F T U R U H Q V J O J L Q M P V [ I U O Q L O W N P P Q N R S P R P P L W N T Q R J M F L L X L W X K K W L Z L S K R S F X Q F P F R R K I L L T T W H J M O U L N F R S N V F R O X T S P T O [ Q O L L P S S X I O S Q X J O Q B L F V O N L I R X W Z V R L Y S P S M I O L W [ C M P S Q O R W S J P P V O Q M H I S O R U R K Q W K I O T R T O T G Q K O I Q K J N M U O Q O S H Q Q N R K R X P \ [ ~ ~ ~ i Q Y M K L H L O O J I W N K S S K E Q P L O N R J P R N [ K R S U N W N E J K U E R M L Q H E T L I K K X M @ O S Q N O N H S U P S Q G I R U B S P M Q Q N P E M P M U S S U O N N M O O R S J S T H M V O G R O U R J I G N Y N T Q L O E V L I Z M P O U M K N U R W M M S H T O I Q T R R N O P Q W U L K H L J a! "t#c"L!  m L Q S T P P S K R M T N I R J T S O S O R U I M M Q T J G R I N M Q N I R J S L N [ N L T O R P L I X M Q U V X G \ L O M W Q K O M L P Q J P O P ] T L O M K P M T P Q S ^ X T X L M H S Q N N O P O V M D Q I K R K D D L O L K H I P Q Z R J R Q L S K S Q P Q S N M I Q O O J J N M R W K L K M G N V L X H V ~"s' *W'%"t ~ V H X R V P P O L T [ R P U J O P M O Q P M A L H U N M O I M K X O O R U R H N S J W M N T O R T X R P ~! ! !  ~ U V [ M O Z K M O O \ T S U K O N Q N T K Q N H R S T p ~!  ~ { P M O O O P F R K N R M N D S Q Q O V S J < K N J H W F Q W Q X ` ] e V Q T J R S O Q P H G I O S P K R N J M I I V H H L ] N d ~#H* .~*c#~!  s x u N P T M M M X Z S P R L X S P V M T N P P J T S M J K L J S S M R M R Q V V J Q M J T S P N K M t!h#z%Z#~!x i P P J M Q O K N R N Q G O V S S P T N N L P R W Q t!0# $3# !  o R Q N L Q V M Q O G P M M Q T T P O U U V J O Q L T N F P X x! !*!  ~ U P O F U L Q N Q Z N U T O H S P J L K Q O K P O P M P ~"Z'j*Y' "~ ~! !F!  ~ R S N S K U J Q N V J S J \ Q U U S W L L K P W N O U I P P S K L P M J K S Q X J P W S L K ^ ~#~+ /~+S#~ ~ X Q Q N J U S Y M R J S A F S W Y Q P U V S O S W ~# ) ,~(~#  ~ X [ H O Q S X K K M O R H S I I a J M V J U T R O Y H O Z ~!~$~&|$;!~ } Z R Y R S N N R K P P L O Q O H [ J R I Q N T J P X N _! "~#<"~! !;"~#~"~!  g \ M Q U P O L H G U O M K P K W Z F Q G D G K Q L R O S X V J J M X S Q L K W I J N J L U X! %!0 7o0i%~!  ~ ~ z Y Q S I Q N K Q Z M R Q P K I M L O L P O W! $ ,~2~,~$4!  | } u g S L U P M S N K M E W W R S M M H O E S [ J N M V! $'- 3h- $e!  ] Z T J X M S U E Y K M Q T K N J Q O U M J F F T Q M I h ~ ~ ~ ~!g#|% #~!` y Z P J L V O S M V O V O K I G N E H M N P Z J M O L M N I T M R I K N T O Q H Q K N Y T J R! #~*~0.*~#~!*!l" !~ ~ ` O W M O V G L U O G D F L T R E K F I R ~# (d- (~# ! ! !~!( ~ S M V N T R Q U P I F B O R V R I X N Q M O M N c!#& 3~<~3=&`!. ~ ~ z ` Q H O M U H V Q T F I R K N B T P O U O F M J M J P _ Q {! "~#~"~!  m J R N C U L I [ O L X X L T M H V K G T Q G L R R U D W H X P V O M L R N K O Y K F N Q K Q o!g#~% #~!~!~$ %~$ !w w U S L N Q O W G T M U U K T S U S O N T m! # $)# ! !;#-$~# !; p W S T M N R R I R W [ L H L L Q O O T V N U J T! $N-.31,~$e!G!~"Y!~ ~ \ C P I R R L R O M W R P S L N L S U S M G N T Q J U R [ ~! !L!% ~ R O M O G V R P U K W K N Q O N L Q Q K R N U X O P M L N Q K S W V P P S J R R S O T K N O O Q } ~! !  ~" %~( %l"  ~ U P N G U I M S V U W U U H N R J O [ L Y h ~ ~ ~ ~!~$R&Q$m!~ x Q I J I T P N J R K S P P Q C T S Q O O Q J G S ~!~$h&<$W!~" $~&~$v!~ ~ N R I I J O M O N U N V I M T M J E N J J R O G N P M N E m ~ n T S A O L E Q R S T N Q T R K T O Q S ^ Q L R P P O E I K N O K U S K J M M N T J U P V L K J O ^ S V Z M t!l#~%~#~!p ~ \ L L N P Q P I L M M I S K O O M I U P R X S [ [ {!># $*#Y!I r W K U L P M M V J R V S R L I M T P J G Q T Q M T {! !)! ! "O&~)~' "^ ~ S P U T J S O O X O Q M K U N L I O K N W Q K L F R Q O I Z O O L N M O K T X P N L P S L L L S T J P V O K G T I J N L M F J H N A F V P P N R [ U N O L P O L Q S \ T I e ~!q" !u ~ Z T K H S Q S P I Q J N Y Y N T N S L N T Q K I J X O ~!(!z!% ~ N L N F L G L P S V S S P G L P K S R K P R Q N N C M \ Y a ~!~$~&~$~!~ ~ R M N U K N R S S U P T T J R S K M V N S O V H O I I H L W J S K J M L S O K W D M L J T O L N P H Q P S Q P J H N K U M O ? Q U T X H M U W U N N Q H R P T N W G L N Q R b z ~ y ` V V H S N S H Q S Q O J P N O M L K Y X M Q U E T M L \ m ~ q T T I S [ O K Q P L M M K R O J F U W G F O E V O K F N J I O Z ~!~"'!~ ~ \ P X O W S U K L S I R O S T O Y Q P Q [ J P O T I R U S S J J R S Q L R R S P S U V M R K S L O V U N Q P H S I K R I U H O P W U J F I R N N S O J N Y N L O M R X P T H M G D U R Z N U V U M R U S N B W S T U S O F J S M U O I Y U N M K Z M P P G N S I Q S R O S M I T R O C N R P R N Q O S U J R O T N P N ^ ~ ~ ~ Z S P Q M J V N I N S O J Q N G T W O I Q F N D M L M R L R G U Q F V L M P W L L H I G E I G L N S M F I R L Y J J R W W V V O X Z I T N M N O O S M P O R V S P I U K P Q I I K J L L O M R G Q S Q U O M J U F N I I N Q K C K S X K M R Z Q J O L P N Q H K Q D Q M L V O O K L K M G U F R L I M R J J G W K J R K L M T R T O E K \ U Q E N N O K Y U N U J N V S T N M M O K S O F J V I C H T L L J R T D M R M H P I V M G Q S O J P K M U K M P N K Z Q M Q M T N N P T F E R P J I R ? N O T I O O N P Q O N Q I G T O R O L J J I J M N M P M L N _ W W M K R L L S R M V T P P K Q O T I N O R K N V U I P \ K M O M I L Z X R P N S J U P N Q U Q J Q Q Q F X N O J O P S Q K L L P L J T G G O O R H [ O P Q I R N Q N U U Q T T S R Q J L O ? I Q L S R O L F J R P H T M M W U O S L K K N J S B P D U N N U Z H M X L P D F O T Q V N O Q Q Y L L N N O L G K G D M N M T Z T ] N O W L P N D O M M R R M M U L S N O H K Q T Y G N Q P P K R U S F U M F X N L J T H K R L P T V K P P R R N D N S T L A S R T O I H U W M P J P T R Q P Q L N K I L K S Q F L L Q R P O O H M M R G O U Q N N S B L S T B N Q Q H O J N T N P T L T R R R R K Q N R J Q Q P Y T X N Q Y S T O M N P W Y R I R J Q P G U M W N P K I O K U H O O S K Q M P S O N G D O I O = H G U Q M N Q N I L M Q M I M P U N V W M [ U J P R M V J N O L L N U I T V W F N N N V M N H T M G P E L Q N F G S N Q O V R I T W O I I Q Q J R N L T U X Q I K W P Y M M L Q U L H O H P J K T N W R M Y I Q N Q G L P E R W R L N W L L Q S U Q Q Q S J Q L I Q R N U P I I N R I S H U J K F P N D G V L I R U R N Q K O O O M N O V W L O N N M V N L R N [ O S I F T S O V P L K X V G S T K L X L R J K V I M S Q M Q H R T ] V L R Z O P I O G K N N U K W N K P O M S O M N Q N L N O O X S G I Q W L L Q K T S M H P H Q L P Z W L K K T M J K V N P S M H M T N U J W E M \ I L L G O K S L Q V W P O K J G S O K R U L S S N O O N J M Y F F O _ R U X R U U S N T P V I P L N G N O R S M H V M X O T T G T K I T J U M L P R M L R L Q W Q P S N P S M P K N J Q E H Z M O M V L S D S M S J K K O L T M L P N P L L Z Q W N R P R O Q L P P T O I W P O H Q Q U N R L M T P I G K M G L S K S J R N S K O N Q R L Q O I W N T V W T I O W E G [ O V J N U ] Y N H Y J O M K V Q L M H O O S H U M O H H R F Q S I T R O R V N V L T K K R Q T W D K T N T T T M O N K K O U Q N M L S K S N R I P K M V L L I C P P V R F K H S L K I P N Q O F H N X X P L R J R M J V Q Q I T Q S M H N Z K Q L R J F H M T K Y P T M Q M V K F K W Y ` C L M L K U O P Q N P U Q A M Q O S K G M Q W P U Q R O N B M U T R J N V ] Y T S Q N L S G L Q P Q I H W V V T J P P R U E H R N J J S T P O N I T ] M H U O W S H Q N N R T Q R N O S O Q O J U S L O R L L P J M K S J U S N O T H U R O R L O L J G M N L W R P O L J A S W U U P I F S T O V O T K M U P M H U N I Q T I Y E V U S J N W M M W J R J M M G L H L Q L J O O P K K U U L R X H R Y O I M M W X Y S Q F N M Q Q H P O Q J M Y Q U M M L S Q L \ [ O X Q R N O I S J P V I J S M R L V T Q O M N L S M P S R N N P P G J E W J J S H M M T T Q N R O L J I P P T V P T O J H K P P H X K R N N T Q M N I Y D X O L Q F M K P N Q S K U T L J K M P T Q M E T Q K Z N P R V L L Q V S N O S U Q P S L L N E J S Y O D P O K P J H O S W O R O R N J Q R R O N U L M Q N K I M R O X L Q T R S V G N R P V S M I I P Q S H N M J K T K S E L Q N L R S M Y M O H M \ L K O O Q V I T E O S R J Q L T X V K Q U L P L E J Q U Q P P L S P U S R P Q L K P K T T R K O O I G N J Q P T R E S F M Y R I N M S F P V V S J O N P R O M Q K U S U O X N Q D O M O P R Q H T H P K K L I P L O U Q S M V T M S M I R K O J T W U Q F K R S U S L > U P K R J J U R Q Q L V G [ N P T O Y N L K S E L Q M R M T S N V N Q S J U Y V S G B H O P Q Q R F E N N L U X T O R T R G I P S H J G N Q L J N S R G P J O J L Q R W F F O V L L P N R M J L L L Q W K N Q D S K N O T J U D Y I Q O K P R V Q P O S G P K M W P K P S N J [ Q F T P M T X Q Q F K N P G O R I L O T H G J N P O L V O G N [ R L T R L T J E N S Q I X S R Z O H K M H J X K J T K L M Q P Q N J S S R L G E T N K O E T R Y S N O V N N L P G S K Y H V N L N Q I V I O E P P R L N P K M R O K A H P O J N N S H U Q O X W V K O Q N S Z L N R T M M X N L K R L J Q V K P I L N G N J L M N P M M J I V O Q P Q M Y R Q L @ P B L F O V W K P U K L N V M P K O O O V R O L K I G W E O M P M P R W F F P H L T M H K N O O N ] M K K W N U S O N Z L H H G O L V L P H M N K Q K M R U F K W I I V J Q M D V O P V P M S O O S W S N M ? G S M P P M J Z L H N V Z Q H W V G W N M N Q N Q O R P P R K M H N I Q O U O T M J M P R H R J N O M Q J Q M O T O P K K W T N W J S Q K N U N Q J U Q S T M I G N X H I N W N Q Q S S S N V K S M K P T V I W O Q Q M P R U P H I O W M F R U I L R T R Q G O O ] U O M P R P J R R R N P K M Q Q B O P Q B I N Q I M N N K U U L R P K O Q Q E R N T J N K U L M Q T I J P G T J P J V R R I J J ^ I P M P X L X X O L J V S M V N T O S Q S O Q M N I P M G D N N N J P M T O Z P K X O E O F V H P L T Q H [ G L K N O Q Y R P L M I P P O X R R N G O U M R K O K V O L R L J S O W T K L M M T T Q O W P M Y Q I I Q S O N F N N T Y M M L P Q U Y T K L R M O G V U T P V O R M Q P R P Q F O K V G L E F V L N M H H J S T P S P [ T L Q Q W V U K N M O N T O J H E S L N R(N%f N L M W S ^ K T V Q W F J T N M I T L K S Q O N F M Q L [ C U K S R Q G Q K O Q M P M I M J N P O M Q C P \ P H K R J L L I T N L O N I P T U U J K Q N T U Q P G Y J V K K P U S K U R Y K S F G G H O O H M S P T L J W Q N P L N G S M O N M P R E L E N J M O Q Q G U Q R K I H J J N O T E U X N X S R S N N V L N R Q$y#L J M C C V N N N T U I P V L J L K U N W U O Q O S Q L U V F K L O Y P O R K O P U M E R P J V U Y R Q T G T S M L L G K I G P H M K N L M X P T Q R T W R N O U H P I @ W U I N V M(~%a M I M L P P J P K N R H Q Z P D F N S Q J L O G F I R N R ] R L N M Q I H P \ R I J T Y O P N W V N U J Y M I R P P Q K J Q R R N E K X O N J Q O R I U M E P P O M R T M J P Q H O N Q L J Q M S U K J M I M V P S S O L H U R K P M Q W T P R D I L R P P Q L D S S T I L J U U S X P R Z M E P N O F O S Q N L K Q T P P$.#L N O M Q X T S I R J Q J J Q R \ Q V R P K N S N Z O V P Z Q S R K R O Z U W Q M N N M M P R T T L T R U D P G M R Q P N O U P E S L Q S H P Q O O U M F M K O W N N P J M L Z N S O M O P J T O Q G P Q Z N K P W O I S M T P K H I R R F R S S R M P S T S L P L L J R U M O V K T O P J C L N O M Q P U Q L Q I J M J I Q K B K M O K F L M M S S Q F L R O H R K P O K L P K M Q J K L U N P Q R T A L J L K K F N K Q J R Z R O O L S J M U O R I J Q Q M L P Q V Q N J R I P R M Y U N M N K I S K V L N M Q L R I R H P R L O K N H L L K P U ? V R M V N R Q H O W T R O N K N Q T N K O G I J Q R L M N J O Q N [ Q O R Q U N K M L T F V N J I M D S V J R C M L N N L O P H M M O L R K I V O E Q O P G P J I F J J N T O N P E Q K J X T S L T O L J S T N I K J H T O J K G L K S T J L S L I L M P N N P K R L O I L V T R N V \ T X T Q Q K J N K Q F G S J O U J I L Q N R P P I O I R P H K N M N K M S M S S T X L ] N Y O R L J R T U M O P I P K K J X H I T J ] E I V W K U P L H G M O M X R T F Q O S R O T J S Q T V R L N E O C J N Q O K S E I R H E T O H P P R R L U Q V S N P R S T M R U R M N M I O O V Y M F U Q M T N M M K L T Q R N O V K L J Q I J J N E L Q U R S P R S O R R [ N K R O Q N H O M Q K K L N P K X T K N S Q O P T P J P N V R N S J H P M S V Q L J N R V O J R Q Q S O Q M N T O J G R Q P M R R Q N H W M L L R N Y V G P W H Q Q U I K W X J [ O O O P G L V Q P K W K P O E K W S K M G N U O ] L M M S R U I Q S M Q X J R S V K H H S Q @ P N Q P V M I K O R W I O I P L G V F Q Z I N O L T O T N O S K U K K M J K I H Q J P T S M K H N U I N J J M N P V L J P F X @ R V L M S Q G O G M P P N S N N Q N V K T S F G K M S K J I S P O R L R Q Q V M L H J Q T P L S N P Q J T O U V J T P @ N O P D R S J Q I Z N P K R V X N P M L Z O G C S Q H N R W K T S O O L O O K F P R P N U S L G P L R I T M N V K S L Q C I L O L L X D R I U N M T N H O L T I U G N K X P P N K S H Q S Q Q L I O L T P Q N D P Q R L O L T M Q Y Q K J J R M K N V P X T P Q R J S L G O Z M P Q L M O N I T L H M P M N V V Q L L Q X M O R T I O R B L P C I L S O R V G T M O L S J F U T Q L I Q U M I R M R L L U U L S X L T P R J H W N M I K S R F N O U U O S N Q G P P T T T L G Y T L P S V Q N V P I S J O R P N P O K W P J P I M T R M P T Q Q J R L N N T X U P N G S R M O K J O N F P U K R _ O T N I S Q R P P Q R K L P K R O X P O S T Q K L Z L L Q I J Y N Q I P E S U P N U N J O R I H O O G Q T \ F T D K R F X N Q L Q M P L O K Q M J P Q N [ H W I Q N H P O _ H R Q L P V S F N L \ P R F P L K O P H Y D Q M V J Q Q Q N T I V J S Z N O L N R Q N X S S P ] K N M W M Q H O J P U P J P U M [ K K F H V M O P N P P H F N U H D M K O I R M N I I S T L P E T J F N V O P O K M M O M D I P K L O M U N Q G J T R E M Q U T Z R M I T P N Q N Q R O T H R L H U O O M O S Q P M M M I P S X Q N L T K S X K O H U M J K Q J I V T G W T H Q G R D W V L G S N R R H T K V O Y J O I B G M O P K J Q R K I N H G I C U M I X N U W S W L L G S L Q M O L R O P F W R N U E M V W S O X O [ H G U Q N P X P H P S R Q L Q O Z N S K E R P L S L F W Q M N N Q G W B R O P M H M M M R M Q J J Q R T G R E W I S L M M Y O F F T W S R R N I Y K P O R X P L R Q V Q K S S T P I O L T Q I I L V G M K I Q Q O W R M ] N G M P Q P T W G L M X L R Q U Q Y Q V S W X M P P H U L O O P I S M J N X K O F T N J L P O P N Q F T M P I R J P C Q N T M Q O L Q M R Q O F J I M Z F X L L R R Q Q N R F H H N M H O T U J N V P R K W \ M M K I R U I R M R M O J N M S Q O M H N H F K W S R T T @ M O Z K O U Q L W O F S N M N O U Z O V R N O K U P J L N Q M P H Q Y K M _ K N K T J S J X S L N P I C N K L O U M K V F V S I R ` M Q T P U P I P N V @ K U H P Q R M E O P F N I N N H P I K Y G T G V J S O N @ L M P A N O Y H J Q R N O P V O N T J R N L I L X O N R M U O U K J V R S T L O M X S I P Q S O P Q T R Y M K V [ N P Q T P K R P V U I P M K O Z P Q O L M H N R R O O K L O T I K N W S V H O P \ F Q U L K X N L N P M D W L W L T U T L J T N W O U R P Q Q O G R K H H S R D Q O X R F F P M O N N T N L N P T S O S I K S E ` H V S H J S Q T T A W P I \ T M T M H C J I O J L O N P P L S T U T R H K M Q J S K T J M U J P S S T T L R I M M M A T P I L O D R K O R Q L J O G I G N J K B O V L O M W P J N J I K G T J Q H N G H S M R G W X S P T Q N K R M O W M R R T E O N H L M S Q M B O I F P R T P K P O F X R K N K O G S R Q H I L M H V O G R J Z N T S L [ G P H J E P S I K M G S Q U O K O [ O P X I U Q G J Q T J O N P O O H X T R L S F N R O T I L L O P O L H M F S L P T M O K M Q T P X S U K K M S J Q Q G P L Y Q N P Y E Q X Q O I M G I W I M H P S T O M R O T T L J V S Q Q L W U L O U Q M N M M Q K K I H I L K J N C O V U Q O L N J N N U N N Q P T Y P P K T S R H U Q R L O Q Q X P O O M L M [ O J P W R N A P N J K R S E M O Q K R N S M R J T P Q O H M R V L I R O O K W M B L M H R I \ V L F N V b ^ T L G M P S R L W Q I K Q P U P G U T O M O M K N H K J Q L N R J P G W Q S N P K N Q I A Q E Q J K P L D Q I U I M M O K O D O R P T P M N H T R N R R O O U Q J W V M R O W L O @ O Q T M U Q K T I V Q J L N Z H E Q P L U N W M J P Q L L J P P P T J J W P J V O W O T N R T L G L N I L L P L J P O S P P M I R U ~! !2!  ~ V X P R D L N S P N N G O Q Q R J V K M N L G U W R K I J M R l \ R S Q S L M Q Z U M R H M P R O Q \ P P Q J R L K Q N N C P P Q U L K R R W Q S Q P I P K N T V T J M R D K P P W R J Q V O Q P I W J S M Q Z E [ Q Q C J H M M F U M P V L N O R Q T M X X E P L O M T V R R J S O L S R U J F N R R T S R K P Y |!o$_&#$T!~ | R K S M N L U V U N L J P U O M Q O R X A O Q K T M P M ~! !1!  w W P I S N W R S L U L O N Z O D S L M Q R F Y O N N V G P R Q O X J N P P M T H X R L L W V S L M T O Q W Q [ Q U P H H Q V V J K K T V U R W P Z O K I M O T P I P Q M V T P S P T V T R P Q J V J Y K N Y U O K N M O K P N J Q J I K Q E M O ~$~-42~-#$~!  ^ Q Z M P S L J O P K J M P P K I X Q I M R K T V P ] w!~$|& $m!~ z P K K M ] N T I O W V K L M L M N M H N S N B N H P N T N M N S S U Q J P M N T L S O H K O P E J M R R [ M Q L M I J T M V N W ] P S Q S G W R I K M U O S R T J L Q Q M P P S S P I L J P O O T R ^ H S O D ^ U F M O Z U R U L M P T F M b!"&S3{<`3 &t!D ~ ~ ~ c N U R M D S K K [ S I L C I I R Q Q W P N V M! $~-64 -~$~!  [ Q Y V N Q J I R G Q Y O W Q L P M U L S K I S M O V T ] X M L L M H H T P F R P Q M J Q K R K Q N N Q Y O N K S Q V I O X ^ ~!  ~ w ^ Q J L Y G Q O L I N L M R P O Y O L J U Y R O Q S J J E L E Q L T O J O N T W K J M I U N Q N U J Q [! $e-43D- $~!T!~"9!~ ~ Y B N M V I N M L S O P G M H R X N M J K V h!5&~3~<$3~&m!N ~ ~ ~ Z M I H I P R K P M U J M K M Q J F O O H K S g ~ ~ ~ q V Z I M Y H Q S K R Q L M M M H L E V G O N T R P M R V Q P w!d#~% #S!P { S R I P S P P N M W S N S W Q O I X O W N H M H T M K L U R P Q S O S L N I U O U L F S V N O Q N M T ~!~$v&%$:!~" $~&~$~!~ ~ Y O M P T O N R R R M U L L Q M S M S M R [! $u-~3 -e$d!Y" "C!~ ~ f P P H W Y C S R U G R T Q H Q J S Q J X h! # $ # !2 h N N P O V L O U V I S N J O K J K Q R N K T L V Q V K T U ~#~*~/~+ #~ ~ W S W U M S I K I N O Q U F U P P I U W M K O T D R L M P R W K R I R K Y R P J L S P K D E H L L M J T ~! !"!  ~"Q&~)~&Y"c ~ W L P T P K O H O N D N S R N O U R O N U N ~!~$~&p$Z!~" $a&~$~!~ w T N H T Q T O M I R P L Q J Q I Q T D N ~"~(c, (~#  ~ Y Z Y N L S P P T Z P M L O O K Q Q P M T N N K J T K G [! % /v7 /u% !  ~ ~ n _ N Q B R P D K Q P P S J I L V N N Q U K J Q Y H M I P V I Q V V V V Z U N S I M K Y K \ E C J M U X a ` y!~$p&~$~!~ ~ Y M N W Q K T V X R V Q K W P K S I D I N M P ~! !B!  ~"1' )V&~"A ~ V O L R M M V Y V J J D O O P T K R S V! $ , 1~,I#~!  u ~ s U S P O N N G [ O O S M O I U S F T G M R O Q D T S ~#~+ /z*~#~!&!i" !l ~ _ M W Q F H Q E R [ Y D K P K R M I U J M M L Q P K L W G O S K L Q N F T N P X X U K N I L H P N U I M X ~!~"R!~ ~ O V D M J H T I J O N Q S R S O D L M W N R Q D Y R b T ~!~$~&~$|!~ y Q M M B D L P F G Z R R P I W W U O N Q ~"~(~, (~# ! !5!~!& ~ O R Q J N P V G I J H [ R U O D N Q W M J S Q R I r!<#_% #~!U!~#~%9#~!^ t R [ J T S K J B [ R L O O G L N M T L J S J L R K P N R N O U P K R O B L D J P L V P L S F I Q K X Y I V | ~ x g M L P P P M J T S U Q N T R V I K W T T K T Y D B O J L f ~!~"h!~ ~ ^ R N L P R M Q R U S W Q P R V L Q L M U i! "~$?"~!(!L# $ # !& p P N V D S T R O O W O V I ] T Q R O J S I R W L W x ~!  ~ ~" %~'~%R"  ~ Q Q K Z N H R P O R S W T H R N J J Q L S K P X W K P R X T H U S O L I E U N M R N G O S R R H O G L P S L I X W N M E G Y S Q Q W I E K J Q H I R J L P K N O K L O S M W _ ~ ~ ~ g W L K K K T P N V C G N T M J H P R O R I Q t ~!  ~ ~!s$^&~$D!| p O R [ S M O J T R U J C I O I N Q N R R S H K X S T Q c Y w!Z#~%=#~!S ~ F E P O O L J Q P K R R O O H D P R Q S S N M I M J O L D N O X G Q Q L L P M Q N T C H O K Q Q N G L L Y H H N Q P M M M Q Q N R F J W S L N S F O L P M O C C I M K O R V L Q U R L I S M O J U G V I G P M L Q K U R N W Q M J X V R L p!6# $}# !0 y X L U O D S K H F I S J N T K N K P G I L V K U C I L J T [ ~!o!~!b ~ S N M J P T G P P L Q X P L P V N T O D L L R Q Q Q L P T M D Q V H Q O U M V K S O R K I P O E N R G H K O U W J S M C Q N @ S U N T H P S M O U Z O K P \ K Q V K L Q T W M P Q H I N Q X T M P N O E T O N T P E G K M T O R Q I L L Q K T ~!<!~!B ~ \ O M I S M T S M Y P M R O C P I N W E K L T U S E T M U Q W _ ~ ~ p b N R N M C L I Y I K J O P N K N L A Q E G C Q P S K R R O \ O N R D P M H T O P N W Q I I O Q M K W K S L D O I T S \ Q W M Q L J S P N N P O H N W S P O H W P T P R F O S R P P F O L K F Q Q I N M Q U K N W N N U L U O N Y V P L H N S Z ` l ~ q Y R I J O Q W K J F P P H N K H Q L R I P R L I H N Q O O K W N N D Q N O O M Z O P S I F I I O Q L R H F H M U T K ^ J U O Q Q W R S U R K F M M Q N U K ] K L V K M Q N Z K M J J K S L N T J L T M H J P H P N J Q Q O L L R M I M R D R D P W M T J H O S J R M M T N R N L L H B K J R G N G R L V P O M V J Q R M L T S G R Q I N J R O T K H N W X R V O S V M N L J L X P P T T G Q Q E W M L O W W L N L O T K T W S L I Q T F S G S U \ M P P U M O H O P T Q O V J P U N R \ L H T I M L L R X L T K P Q M I O V Q Q S S U P N K T U S P N L N O V O J U Q J N S R Y N N Q M O S R O O D Z F T B X S M P N Z P S O K O M O M J P R O V M P I O R I L L T J X Q Q F M P S M N L [ K R Q K V L [ L O E M Q N P K S I S O T W O N N F I V N L J J R R P E L P O E X G F N R J W L Q I J Q M F M O Q T N V [ I P T L I O S V S M Q T R V D Q T Q V N N J U W H M C O [ P T E E O ^ Y [ K E U R K S H M P R N Q Q K J N T R R ^ Q B O S G H L S N Q M R L O G C G O L U M P T L S S O L I F R J V M K V P W F T R O V P L L W M B J N M J M O U P N Y L D J K K S O N J N R X S T D M M J H K Q M R G I M P F J I N V K S O K T R A G Q P P Q N W N N I H P I N H S T K O P K O R M L Q I R W D R V M W T S J O J O H O S N N P J L P L M T K P J P G P I H T F K K N G N K O G U E N O I O K P L O C N R N R G O N R P I H Y X P J W N N U N T S L N U H N O Q ] V N W O N Q H Y T L O H V T M P X H J Y O T G P M M T P W H N R L P U L P N V U T R N S R J I ] N O L Y I O L I O P [ J O O S N T S R Q W P T G N R R T W \ D M Q N J W O J M J W Q V I R N L O R I E Q Y O R P V T V O K Y J L P H A R I W P O L S L N O V L Y O P P Q J I M Q H Q N R O T N R N G V O M U N R S W H L J S B P N U Q N L Q K K M O N N L V Q N Q M K N F [ Q Q U Y L N T P K M K L N G O J J M T R P I O W M P S N L R K X Q S G Q > W K L M P K O R O L T V S P N V L T P V O M R P N T R F M O K P H M V J M Q S L M Q S Y X Q L O R M F N M T R I N Y K M P S H K J L N O P S K S U P N Q K M H K P J I U Q S Q R F P Q T O Z X H L P T L V U U V K I M N I V L P P H R O N M T K Y V N S S U N Q U X M P N N M R J V R L K N N I S T J K N I W P T S K P O U U K P O P Q W M R Q Q R T T N M Q T S M S E K T R K M P D N J K N L J L X Q I T S N O K H R K R R Z P T O K O J P M Q W G J L L K K H K Q O N L Q U L S _ L R K K Q S M M P N R O N O N K N K R W S L D R F N O O I U L F J Q T P N D G R Q I H S S O K H R K J T S Q M R M M Q N P O G V P G P O M N S M S R E T N M S L P P K K J O R G Q K S O L V M I O M N R O P L P Q P Y O N X V O J J P V K I T S N W J H Y Q R M L N P P P X M O T O T Q S J T I P T B W M O P O P L N W L J N F W O K P V O K S R U S S G S M M Q T F O J O J R P P W F P N K R O R R P L U K J P I Q J S S J G U E P R N N Y U Q D W W J N N [ N Q U O S Q X R V Q K S L O O N U U T O P N P Q S P J Q N O O O O U T D R S M U T Q N K S P S Y W M L U T U P O R Q F K R S T M S Y H U S T N G M X T F N H J L P P M V Q M Q R G S M R S S L M P O S L V P P Q M N S H Q Q T R K M P W Q T W R N N P T I U M N W G O N L N K S I P M I Q T L M J K P L O P L K S S Q O T O Q I Z O P J U R M N N R Q M F W S O G K J J L M Q K S K K [ K V K X F U N R T R O L P H J M O U S M N I L K H S L R N P U T U L K S Q I P Z O K P L H U N U O H L V N S W O R O N Z U Y M K T P U L L S O N U V P N V K M Q K T O Q U R J Q O I S I J N F P Z L M U L O F R O J J K I N Q Y W N Q X L O K Y L Q O S P K Z T T W W R F R F W F P T ] L N R E W N R P D R M K N [ N U K N M Y T D N H I H T S X P T P I I X V I Q L Z P G K P O N M J M V S O J V P O N N X N J W S Q H V N S T R N O E J Q V L K R Q L Y K E I J I R V Q K T L K X Q P U O ? J L R S N W M P R R O Y U Z Q P L V M O N I L L N \ G J T Y M N E L N R L P R P G N W W L S K N T N Z R Q M S I P N I P W E P L Y X N B T P S G I G L M Q O E I S P N P Q N P Q R Q F M M V O M H O L T T S G G L X P V S G J Q R I J I E V S O R J L N O M R T X Q K G L V H Q L N Q P Q J L I H S G R K S L Q L G U K M L H S U O J I P T M ? R L G R X H L R U Q K S O K Q V K R Q L V U O @ L J S L K X K O N K H F R S K U T J R N N U N P O N S B O O Q R Q R R Q M S J T X I C P P \ K P M K J N U W N K R Q S H S L U N Y R N R Q Q R N M U D N N R K O Q J L O M P N I Y R J N S O S G R M K Q T U N L I J H S L M J N G J T K Q U R O N O W Q H Y N Q P L V P Z O S L T T U Q S L Q H R X S M P J J N M Q T O L O G \ R O T N M U L J J L W H N S W L X J P E C J Q F N M P E M P N V M D P I Q R T Q Q Q L N I T M L U S F I M J T O L N P M N R N P S P K R R H N J L X O S N G Q D S T H I J T N Q P N N R Q E V L R R Z P K M O I Q M J T M T P Q L M V H J O O M @ M I J O E K J O O I T O K P I N I Z L M S W P G O J K J M Q L H K B R U H P M G E S E S O U S U M P Q L A N ^ R J W T U T P T Q R Q P R H N M O V H Z R I G T N W L S O X T R P K S S G V I M Y O ? H L I N K I M S T G K U F M W Q U S O N K O K X O K R G R H S U O K O O Q M P M I J S S O L K S I Q J S S Q T T K H M I Z Q S M R S M S S J M X R P P S M Q L U V Q U K T O P R P K L K V N N G L T M J J M I M Q T R I S W P K T R W V W L I N M N N H