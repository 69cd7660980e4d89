SIMPLE  =                    T                                                  BITPIX  =                   16                                                  NAXIS   =                    2                                                  NAXIS1  =                  160                                                  NAXIS2  =                  128                                                  EXPTIME =                   60                                                  DATE-OBS= '2027-01-06T21:02:10'                                                 END                                                                                                                                                                                                                                                                                                                                                                                                                                                                                                                                                                                                                                                                                                                                                                                                                                                                                                                                                                                                                                                                                                                                                                                                                                                                                                                                                                                                                                                                                                                                                                                                                                                                                                                                                                                                                                                                                                                                                                                                                                                                                                                                                                                                                                                                                                                                                                                                              N P W M F M X Q M O V Q N K L Q G Q J M N H P T Y U U R O R N O K L N M V R P N J R N V U G L R L G Q Q L P D I P J L R F J N Q I R U N U S W N R G I P R H N P Q T P G V N I S N G J S Q P M L S O P ? P Q W J P X P F O W K R I P P R T L D S M R F U J S N T I H I Q Q R J E L O Q U P V I R T O N K F I M L \ P S T Q N M G R W C R K P P M L I X R T C S F P M S L S H Z N K R Q K N O H L M M L S I X L L N X U T O T V T U O P D R M R M K M I F H L U P O N R J V N H K R V K K K S Q R M Q E O F J S N R I J M J Q O I G T N M J T N Q M R R G S Q K L K S K L N H O Q T J M P L Y Q O O Q I K K T Y I P P I N S Q R V T S Y S W Q S I N M K Q E Y H H K J N O R V Q Q W T O M I N U Q P C S P G N L X P N J S O M O B U Q G P L M Y T Q Q V Y S H K P M Q R N J H P T R M H T M S L Q S K L H U B F P Q P T L T K W R T P M L H Z X K R J T D R N P V M L R S Q W P I M H R M E O W P S N M V Q U Y S Q F R R Q Q L J V Q G P O O Q N R R P Q J O N P J U L [ O Q S L M R S I E T L L L K F P M M W Q O O [ L K O P C \ B P N P Q O J R N Q T N N O B Q G M J N P Q M N K Q U V M L Q O X V S O S E K J N L P M O O G L J I K R H U V Q L P K G W M F U O T O L R K Q V U U P P T Q F X Y H L M R L S S ] M R W I A J N P L T R O L O M Z L O Q P K H O Q N P G M T N O H D L N O X P P J N T N L Q R Q U O N S M O N T G L L U I P J \ J W S M M R I Q R M S P E S F R V S H S G P W Q X R O K O F M Q W N U T R M G G I U Q J T O T V U T P H N K O K O L G O I M Z M Q F L Q R Q E V P V L R F R O W T X N Q Q M Q Z P G N Q M O P Q R N H O M O Q S H O W P N M R T R N S Q S J S H P K J I V T G T K O K M I S K ] F O P O N M N G R O R L M U J N L Q S V M O O V N J L J S K E R H Q C D K L L P N Q T T U J M I E A T M L Q T J P Q L J F F S T K P U Q Q R Z L S J M K O O O E O T L U T [ U X Q M Q N M H L V P Q K M W Z G N W L Y F L G M R L K M N L Q I T L S N M M L Q M H R Z Y Q L R V V K X Q R L Q O R U J H Q I R U L Q D W H R L L G V J P W L T R O M L O K I P O I X D S R H N M Q L G B O V N J T N W R O H Q P T L D J G T S L N L R L T W O G U M V M O M P T W T I V O V K L F W S R F H M R O M F N V J P M H D T P U R N N K J F S V Z L T M R S J W K I Q P P L I J O M W L M T P P R N M S R N S K M W E P Y T N N O U X L Q \ M T H L U P F Q M M N S Y P O N T Q T L L N K O ] P M I N N W Y \ X L U L R H K P H L K D N Q V N K J P R L U L ? Q Q Q M W H S O O J K N R R J R W J F Y P Q M M L S L K R N P N U L J Q K J S N Z U O R G T Q O N W P M S O L P K Q N M Q O Q O J Y Q Y M \ Q S H P S S K I @ Q S N P Q V K M S N X R Q O M M \ V T R F M V Q R Q N L P L N P R K S H U R R N Q R I H N O M Z H T Q T Y R P V L F X G M M O Y V N K R Q M W K W O L O U N M J A N S O P N P I J R K V T N O P P L M Y J O Q J S W K Q K W L H G P S F I R N T W K M M P P D L U H H R V R Q D M W L M P S T J P J M N N T M S V H K U P P L N N Q R U M J S T N I J M H Q S = M M O L M S P U M C O Q H I K Q X R T U X Q X J T J W N P P G H U K H P M V S L P G Q O H P P U O U Q G X P R \ S N J P [ L S L I O R V L E T Q M N U H N S O V O N M J A U Q L S V K E I H L U Q P X K R K L N J L U O S L W L N W O T O Q G J M O J M M Y G L Y G N R W F R R G O L K H W N N M O N N Q J O T W I O P H Q U L M K K M K L N R H M Q V J P M W T X M J S U I J Y R S M R O O M \ N O R P N P O K S G Q H T M T M X O N V G R Y M U Q H [ Z F P I R J P J P K W H I I Q R Q X X S G O I N L Q T I U M [ R V N M E G J U N K W P G H K C N M I K M J Q N M R K M K P R M V P N P L T M X T S L U S O O E K P S H S P K L L N B J L Q I L L L R O O K O M V P O O L R N Q P H Q \ P L L R H J S O O U M N O K X O M O L Z O M _ J N E H L R J V I K R O N G M O M P S I X J I K K U L N O Z N L J V N L M Q Q S O S K I M N N X P T M T T M P M P S R N Q K F M X S I Q L T G S O R J S V H J J L U O I H L X K M M P O P K K I Q N X J V O V S Q L L N L M F U I T P [ O M E H X Q M N N J S V W R S T T O P H V Z O R E J N M E L I J Q [ Q R R S L T I H Q P D X J P Q K S M F Q P V M O R T Q Z W N M H S U H M I Q E G M T K L Q O Q K R P H P T P M M T T P G O E V O R O M J O = N S S P L I F P O S M N M R T O G R D K M L P K M Q J I J P P G Q L O K O O J M S J L U J I T P K K T W M V G M M P Q U P S F I Q W E V R R Y M M R X M M T H N U R S I Y P O H G J O S F V Q P F V M O N F U O U K P N T N I Q R P M O I P N T Q G Y R J P U U L N L U L S O P S F W M Q S O I S N R N Q Q O K R S N K J M I M P L N Y K T F K P X D P R J H Q J P H N M T O V U Q L K N G S W F M U H L V M Q M N R K P I P O K X V V K P R X E K D P S N I W ` [ V K P P T O F U H H P O I L L H N N S P L R Q T I K J Q M J Q V N S R N P K R H I ^ O I Q P P T \ K P W P K N O J Q N L K I T N K F N H Q P N I N K Q T R V Q O J J U P Z N K J T O R L O > M V L I Y R F R D N W S P Q M J X Q V M V U M Q K K S M O S M M R S O S O I O O N P X U X N Q X I H L S O O J K P R R P G R ~! ! !  ~ U O Q Q J J N H H I Q U S Q K Q M Y U P L Q O T J O Q V L U I P T N O S G M U M R W L U R T O R O U P T Y N S S O X W D U T K M J P U R R M G P U X J Q Q P S O K R B U Q L N X S V I R Q U A N L T R Z M P U N R M P R S R H K N S H R T U W M L Q R L S J K L L P N P J [ [ T Q S R N P U J U I T L K X R P L M [ ~!~$~&N$y!~ ~ P N K S L M O K O N Q M L P Q H N Q P U Q O O O I Q K K H J O J O P R U O N G K K F P J V T R M T O K P R Q S S W H I I P O Q N O P P J N M P K T P A I S N J O J M Q J R ~ ~!  ~ u O R V K N E S S Y F R T H X T H P S P C H O T R M F C M Q G U L L V U \ W U N K H K T J N B U P S Z T M W J Y P W [ K L R S \! $o-m3~-~$~!  X O G K L L J Q O W T Q M W S P O R S M I N N V V T G U O T C D O T I R K T F J L Q L M Q T N S Q L L R b ` W W S Q J M J N F L P G N K T K I S T M M G P T L Q L O I Q c!Q#~% #d!4 ~ N L Q N U N L R R U R H O K O K N J J N H R O Q T O H F L I N T ~! !F!  ~ [ P R W K N Q L O P L P T L N M L S O H M U L N [!6&c4Z<~3b&]!C _ U N J O P M W T O J Q I H O W S Q Q Q I J V O M H R O P W M V F K J G P O O L H P G V C J Q G L M U ~!#!\!  ~ Z P G P U P [ T U R L T N L Q I J R Q X O B P J M O L Z ~#~*n/4* #~ ~ Z T V N T [ K M R L K H T Y Q ` E W J L L Q T P M R M R N N U }!~%2' % !~ ~ U W B R R J N N K N P M O Q K M P I Z R P M T Y! $d-t3 -~$~!  S O J R O P U N I K P O R O H Q T H N M N O F M J L M O Q R R N N G Y T P J D H T Q O Y P R G O N I ~" %~( %B"  ~ M V M I K H P P P R U T P J T N N L R O L R I G U V V! % / 5~.~% !  ` M O R I H H N O T P K P N P N F Z M R T R D Q S G R H J M ^! % / 5}.~% !  W P L T V T W M T G Q S L L B Q M V N P R H M X z!~$m&~$~!~ ~ \ M Q T R L N S S e Q N N L V M Q J U P Q Q S M P T P T M P F M L B Q M L O R Q P U K S H P U R N S! %=1 9 0~%t!  Y H L X J J M L P I V T S O I V I Q O M S N P W V V U ~#~*'.~*D#d ~ Y G O N K U O E J I X R V M T P V S Q R V E P J P S V P O L Y!@'85 @~6`' !? f Q P V M M I L H L H N X T N M G J X O M L L O P |! !"!  ~ P Q U W Q M R K S P P S R O V ^ M K M N G N M X H G T M I O S R M Q G Q R G Q E V I J A Y J O Q S X `!b'~8+D 8V( !l e R G M Q K S I V X T N S R N C Q W P _ M T R Q F S N m!d#Z% #W!2 s P P U F T S P I D M V M I Q T K H R M P K J K U O O W T G T b! % /#5~/ $~!  ] W T O O P Q N U P H J O S I O J Q T V S T N M R L b a U M P S I Z L E P M U J T c U L M L U F M O Q N J U U Q P R K N O S K M F M Q U M O Q K E N P V H Q K S P! %~0~8~0?%c!  h R S N K G L T K V H S O P R H W O W P S I M J K Y G W { ~!  ~ r [ M R I G I Q R G M P J L Q N Q N G I O L J G K I D O S K S O W ~!~$~'W% !~ ~ M J N O M J W Y O N S L U L R H V E T G S T T K P O S M U V J Q R M O M N K L E K R H X K M O M M Q L M O S S R G Q E Q P I J Q F P L N U Q T O C M L S O X S U R ~" %`(F%~"  ~ M I H F H L A Q H Y Q Z Q J P P Q I U M O M L O T M L H P U d R S H O U T K P R M O O K J K P O Q U G Q S R M O L G L S G Q R R O _ ~! !<!  ~ Q N M U P L N ^ N Y S V T L S O R O K U Q M Q S R G R U J N V Q Q P E J P N U U N L Q P M N P L O N N Q O M K Q F N T R S R M M R G Q Z Q V Z E W H N Q K Z F K T L [ ~! !~!  ~ S M S S D G H J P N P D G P V J N U R S V Q H P V M W I V M S G W P Q S H R N F R O K M N J L P K \ X I K S H S S U R K M G U O X K J U S d Y P P Z M Q Q K I N K V I P K Z P M O T H J V U P J I S P M X T L K O M P S Q S S J S T V Q U P S O Q K W N S N S K U Q J R R M R W H W Q W U L Q U L T M R Q K P Q N E L T Z M ] B P L T S V P M Q T M P J N Q I K N P T D S P J U R O C K Q X W P Q O R H S H J O O L L O V Y S M Q \ S H M Q O Q U U R L K P G K Y N B H O Q O U U M M M N V O N J L N V P X O M S T U M Q P K F U M I R P V M N R H P I J O I I L K M P T W J M O M C L P T L I S P P N G L L Q S Q L T O H P ^ T S L N R N O L L S M S V ` K O K N O S R O P V N O I Q N X F Q M Q P K Q P K I V T V R U T Q J P X T P F Q T J R T P W T Q L W P U I N N N I G R T L L P O H K W P F N D P J N F K J J O L Q S O O R R K O H T I I J O U T O R P M K N M L H V O H H N ] S Q H O L Q P P U O Q P V X Q M J O Y S T U N O O D P K N M I P M L O V P W U P H O J T O S T R W O U ^ T Q K T Q T P S T S K R P M K Y N L S S W V Q V N S U Q S P P S L T K L O G F S R U O N G M O O L F O R N K M Q P N N C V M O J K Q N W L S M R N E L L P O K M C L X T G U L K Y N S W O R J M I N I G K U = P K K M V Q S L L U H P V P R T T @ R N O P R N E K Q N P K G O O O R O I R O F J V K N O W Q G P G M N J N G E Q L N K P K U L R J Q A H O V M Y M Q M F O Q P K S U P V U J M P N N N P Q R Q P S L N T N N Q U J R L \ T O J X U M M P T M I O P K M S W P O L R O R Q L S S S O T N Q T Q M J J P H S M U T M N Q U G N N O T G Q O G Q J Q M L K O P Q M L Q H R R M T L M L L O K K E Q Q W W Q V R N P T V M M T I X R O O I M S V P C O S O I V S U K J L J P N W L K [ W N W N J I T M W M R G F N Q Q P O R L P K T O L M G U E G J U Q Q Q M I P S P L X R N V R O L O M P K N S N O J M T H R R H R P R G X U S G ^ O K V K C P R P M I P Q M O Q M Q S M R F P K I Q R R S R E G S N L R K U Q L G U P G I L L K P K B I Q P J J Q P S T H P V I L W L T O R H R G K O E Q K N P Q R K R M X E J Q J P R Q K Y N O R H J M S V S V P J J K J M S H L P J M H O V S G J X Q I V L O I V H J I P M O P P K K S H J M I G K M W U N T M I N L V R J J U P M N R S N M N P P D T Q T W K O T J J J M P K Q I Q U P M T P P S N X T J R N K O M Q Q Q R R X N M K P O Q U O M E W Q S W T I Q L P O R H G K I K R P Q U H N T L K Y R R N M T S S P U N I M K N W D N Q K R N K N M M [ N R X I N N O O P M R I V N U G D P O Q S R J O M E Q L R Z M Q P N K ] O F R G E J K J M M T H H U I L N H F R U K O Z Y U R R S O P M R P G V P U T O K P L T H K P M M M R L P L W E N N X S S N V N R X Q P N M L V J Q O S H N Y Q H N V T T O S N P J U N R R L S J P V Q I S D Q H T H T U E K V S R M B O M N S M F O L I N U M U K G P N L J N L J P O T J W S U O H J J M O S M K J M T I N W Q F S Q O H L D P L R P G Q Q Q S G K K J H K W L P H O P W Q I I N J Y R J R P N V O H R P K S T M L P O N ] R O G M X W K N R Q _ P P F S N K K I N S H E K X P P Z L Q T S L L F L S [ S O M N O X T R S L Q Q S O N Q L L U O T B U M K H M J J U M Q L U P ] S V R S N Z L R Q I J S S M L Q J N G U N H L J H I N P I M K L S W N L O N L R S I O S N P Q O M Q S K K I S J J M N E M Q I V R U M O L P J U I M T H O K Q J C L L P H I H N G R P D I L W W Q S Q M L X L K R Q P W J R H S G S U O T Q T K J N R J Q Q Y I L W P O R M M L F F Q M N Q N N I U K M P O P V N Q L P T Q M R N P K P M T ? Q N L M R S M Q I P P M M O M O H P P N R J P J V H K [ M P P J M K N P N M W S L Q S J U S Q I M Q X V O N R C P P P G R J O T M Q U N K L V J V N H R N J O U L H Q W R T X J L L I P X Q G M O \ W P P M H G C Q N G M P Q U T L K V T J M N O N X N P J O E Q S J L [ L P O N R T R L L J T B N M J L \ O M W Q P N T N I G T N O J T V O L O M P O L S S G P K P N I R S T T N U C O Q R G O Q S K J M T J M L J I N C O O N P K O W L J M E H N L X Q H G O U T O P O X W R M M S T R Q O U T L K S P L R H P L N V N V K P Q T E N P E T Q Q T P S R O W U O R T E X T N S G P J W J V V L F H P S T H K Q U M R R M R O K J P F L P M H T I G P K L U V O K V O L F T G M M Q I L J N V M O T L N L J E I O R Y L N O N M N N K F I V S R O S H F R X K N W Q Y O M Q J R \ K O O S P S G Y V K M K V R P P L L I P N K D N W P V N L R P Q Q M N R O D Z O M Q O V O V P T M Q M P L K I J G I P S K O P L F V L J N Q R D A S W P Q I P O Q Q W C D H Q V M P L Q Z P N S P T P S U K J J Q P G Q Z O M W K R R M N L L Q M O O P T K M I V B T S P Q E N S Y W N G M T S Q H Q W S R L N M U S Q P W R K G B R O S M T N O T M I Q Q Q R P P I M M J M L M H G J Q T J O G Q M A P P U U O S N N R S I N K U E T G T W T M L N I T Q Q N J L R Q V N K R C I H N G O P I P V L S L G T W T C R O X J V S J N A R L I F Q O L S M O I Q S H O P J K N O J O K H T Q O Q K U Q J U J V P D L H O O O L Q J P W N Z S S O Q X N H Q U L K I M T N H W E O Q J J S N X F H Q T O M M F H R S O X S L P M M T ? H W M T L Z I K L C R Q S N O Q N N L N R L P P P V O I T R Q O F U K W X N E T J R I Q T O S H K P O K R M \ Y K R H N R M N O Q P N V S S N L T K P R P H H W S M T I O O Q M N U N I H U M N L K D K N S V R M L P S P Q L L O Q G P O I L P N O S F Z P N R R K P O K G S I O J G M R E M P W I P S K W H U R V N J U C K Q F I I K T N C O M W Q I W M U P K P L U K Q J J J O Q T T T I V R M F U Y O O O K T P K K K K Q Z T K N N H M U M R F O N O T D T P K V K K Q U O N S B H P M K K K S T Q U T M L P V T V L S O M S P T Q J V P L U T J N L N N L U H L M T O P K J I I P U M R M Q L M T W U R O S Q J H Q Q H J O S V N H T M P F S R K L V I P M V P Q X S J N O L N H N M U S O Q G U Z O P J U N U S J T M R S T J O M P P E T Q P N J R O M S P R R K O M V P L R K F R O H V I Q V D V K W K N V H R O R E M X O P K Q Q M P U L N O O V O K R Z O L L K M S K T Q O K J P N Q Q T R H R S G O N O R W M L M J P S N P V I L L L T P X M M N I H G J R U F S Q J [ S S O V I N O I J O R P L P R L U Q R S Q V U M S P F J N ^ Q F Q S O Q V Q O P N N H O Q N L M ^ R I O Q M Y P X T P Q O D N O N J S M Z R O N [ R O Q X Q S R N O V J Q K M R T E U S O S O O J M N K S T N M M Y T G L M K M P L D U U H Q Q N P N O N S O S R L L V Q Q W U Q O T T O K I Q H P U U N R N M M Q S U T J S N M P N L K W Q ^ O R H I J M K W V L K Q N P P U T W L L P E Z M R I R N N Z Q O O S Y Z J O Q S O \ L J K L P M J O R H L K U G P T J L O K T P R V T R N M C O S L P R T T P L R J N J T Q H I L ^ F N S I T U L H Q R N Q S J T R U O V T M S N I J T O J M S H Z L O N H Q T R O U G K L S G P K V J X M L G M F K U S N G M O J M Q O G M J L [ R K G D P J V T \ U T O H R S P Z H U I H N K ` R Q M R R G P G M M Y U W R X X K M U A J D Q L P Q S T O R I N H J S O R X S O M O [ T F P T J Q R T M O X N K R N O L K L N R P S T U F R L S S N Y I S S Q Q J P M R M J S R P Q M J S O O S O L Q N K P N H G P Q N Q R O P S E O S S U G W V T N S J K Q V P Q P O I N G P N K Q Q P P J S N R T Q V S L [ N L K M V S S T V N O L S J H P H V K P M M V V H K K M N Y J M S P P Q O L J S Q L Q Q K F X M O P [ H O S J M N Y J O O N N T O P S X M P S V U P C O L L K L P N E E S N @ T K R G I Q Q K Q S T N P Q D R U I T J G N T G K Y R N H Z N U L K K L \ L N Q R O K M Q G G T Q Z O I R Z K S Q N \ O S W N Y O O V Q T R L Q R O T J Q L N G O J U N R N M H W U V S E L L L X H M T O U T O P Y S T Q P L I U R U O O V Q X E F N N R E D Y P K T Q M O Q J S C S X V T S T O I R V M J R A L P S R F Z K V Q M L T T M M P N K P W L \ T M R L S O M W O R N X O L V Q R Q N I O M S U J K M O K P L O N G K K R V Z N G S J P Q D I Q I X U O I H O L O O L Q R T J P S Y H G K S N U L T H Z N Q L P H Q J O K J U @ F M Q G U S K J K M O P Q J O M C P R D Q S I X X H V F Y S S P M F B H Q V K O R X T T I P P K Q J O Q N Q N G M O F _ [ G K M K I Q M Q L W N O P L O I M R M P R I O L P J T U L S T M T P D L M L M X V Y K O M J F M X J S O L L T V P H G Q W T P O R O X Q N G I L O M T L R R M L S R T E H J P J T N Z N L Q W U I M K Q F I R O M R P G S I T I R S W Q K O R U Q P M N Z Q N V P Q C O L P U H K N M W M Q R A V L P D P L J R K S P N K Y E Z L I P F P N T Y K S M S M T R P P P N L O R I L O N T S X S S W W F S R N L S D N N I Q K M X L L T G Z J R U J N O R T P T R N L X M N T K O M H O K P L P L K P N U L M P [ L O D P M P M O O Z R S R J M V J M I N Q J K N P K Z H N S K I Q N J K P Q P P H Q G N R T M L N U S V S K N R N Q N U P P M N T X O Q H F R W M Q N R V W X V R N O Q N V T Q W J I L N I J F S M O O U M J L H J Q K S J O Y V I R M L H T O P V T Q V I T P Z S O N S T L M O E [ Z R V ^ R J O M G Q M [ D W M H J J X N J L N O O R K P Q J J R W L I T T P S T K V H T I U P I S J O P ` J R Q K D M S R T M P L L T O T S I N O M O T M N V W T Q S Q L M I M T J C \ N P V R Z n ~!  ~ p T Z E L T Q U N P V T U K H K F U ] H Q S S P N [ X P L P E F Q W Q H Q Q P C S J P O Y L J D Q R Q P R O W Q R Q R M Y L P Q Q J S M N R M H C O N H P M N W H K Y M K T I K L M M S O O M G N S R N U O O N R H P I U S Q M N L I P E I Y W O M S D U M Q Q N X N O O W Q R S R G Q S T O R I Q E S J S N K M Q N r!2# $c#H!P v T R O V F L Q M S F W D D T M W M N L Q S G P O P L U P R H N H V O B I P R R U K I M J Q M R T O R V L N V ` O Q I N N G N M N ^ T R T M K H M R V U J Y Q J K L J T Z N T X S W P I M G L D M H Q Q J P O J W X W O N K L Q N J P X E G I M Q K X P U I K O G W O M Q ? I N K M N H R J G T K I D N R I P N H R ~#1)\-h)~#  ~ S S R W Q G P Q M H K F S Q S Q N N Y G I N P Y M H N R W F N U S N U N R V O P Q S Q P I Y M W J J S Y ~! !/!  ~ V P P W N F N S O U M O O Z E P S S N J M Q Q Q F [ R r ~! !  z O W I N W P O M E < S O O L Q Q K K M O M M L O G Y P U P R J R W _ \ W S P R O I M [ J Q O P X M U M S J R Y L M Q P O O Q N \! % . 4 . $_!  P S K K K P L M V V I O H O O O L V O L S R W J S M R O M O O I Q M T M U L F I V N U D F M U O J Y Y }" $~' $~!~ ~ P V U K T P M X V N O G K V N M M Q P M P X O K Z ~!S#~& #~!l x F L L P H K J S M T M R U P O S M A K I O N M S R K P N Z _ ~! !v!  ~ Y Y M L N Y L J J E U G N N O K O O X L N K M P O S J Z ~# )n. )~#2 ~ P U S Q J M Y J P J O P K G E V N I H R L F P K J I M P Z P F N M S K L M V Q R S Q P O O O G Q T N ^! $~.Q5".~$~!  [ V I P R O L H R M S J K N O N O I Q P M P O O N ~#~+~0~+_$  ~ \ R U T S J J S K G S Q J R R L L Q N P L H H O K O P P V ~" %~(C%x"  ~ ] T ^ N S H J V P L O Q G F S T J R K T O Y Q O K R R x!I#7$/# !! x S O I I L N Q R S O R X Y N S Z S R K O T R P M M P O R X U N ] M X K F L R L S F H C Q Q R H R T S ^!/' 5~? 5:&~!! _ L Q R K S M S L N P M Q N P H Z S R N L V N T `! %~0~8~0~%{!  a X O P M T X K P Q P P S S K R G Q N S S J Q P U J K R Z! %~1~9~1 & !& X Y J O V Y X M U Q J T O R K W T P T S Q S P T R K I Z ~ ~!  ~ u R L K K P T P ] N P B V L G L V K K Q O E U N Q U I M O N S T F J T O Q Q K I K J Q P Q T L V I K Q U Z! % .m5o.^% !  a K O N D O L R O S L N R F G U Y Q M S N E H T W! $ +q0~, #~ ~ P I O V K P N L K R Y L K Q H M J J I K P N U H J T Y Q \!b(@9~F 9~(M!^ c ] H V N J N O K J F M Q N N P R L P H M L N K Q Q Q L S U b a Y E S U U S J M R T N Q N Q C Y P V O S R P N M O T T X I L G I P P U Q N K Q L Q G R R M T R L R J J O W ~!~% ' $~!~ ~ R U O N U M U M O M H N K P N P R O J Q H L T F T h!e$ %~$ !^ } M J E T Y O X O S O W O Y S G R K H Q K G L B Q Q R Y N ]! & 2'9l1~%~!  ` M P U V V W S W M M L P Q S U L T X K O I G N M Q Y P O M Q L G U O J O H L K T L O R Q I L V H M N I K P K U P N Q O V P M Q N L U N O N K O P P N R U K N N R Q Q K P N ~! !I!  ~ T M V R J L V N P L R Q K S X W T P H O U I R T R N U z! !  ~ z R R H P Y [ D Q O J K M T M Q O S O S M H N O S P U K V R W ~" & (E& "  ~ M T W U M N O L G M Z M L N Q L N K N N M R H Q O P O L X N U P X F J P V J P M D V M P N R J P S S J T P D N K G N Q S P H S N J S L L M X P T F W [ L Q Q S U A O H S S H O S e c M I L G K O M Q O O R I R O R I O Q L G V Q O J S P K K N ^ [ d K J Q M U O P U N R N M M U P M G L M O L L T Q S L O F U S R f ~! !m!# ~ U Q J A H N R M J T T R R O W T X R M K P I P G T U H T M N R U N P L S J I J N S R M T R O L X Q L J H M K G \ G O Q H M L G D L G T V O Q D R O O R R H X J R T W J L W U H L S V L U W R L Q U F M K S H Q L N R P T L U L L G L L S P V H R L Q N T Q Q S M V F L G L P M K W N S N K I L K Q Z Q P I S Q L V R S S Y [ X M E M L N K U R P S M O L R W N H O Q K J M W P V N P S Y [ ^ O S J P P U R R E H L Q H M J U K S P U N F K K M F X R K Q P J W R P S N T T M S L K K U K T W P M O O D Q U L L O Q H W K G O V O K P V W N G H Z M M I U L L R V B X S Q L J R G Q L M J U M J O R M L O L W P O R P Q G ^ P N R Q X X X P P O H R N L M N X N L P J O M P P R N P S J H W S J I Q N Z Q O T R H N Y G R N L M P U M E H Q W T T T K R H P I V J L H Y S O N Z K L M J I R N T N P L M L N O U S J W S Z N P Q M G S L K T K J S P N K K O T R U S W M P T T H L T D L K O P O J J S J H H H P H P Y P U X J P O R Z Q R T N M U O L L M T O D T T S P K H Q U R W O J G L O L C S T P U N L P U K Q P N R J R Z O R M Q S K O K L I O O Z M U J P P U K C S M R O G N J N F S L O F R J U I L F Y R T M _ W R J Q R O T Q B V Z R H K O R W L S P J [ L Q P M E I N T N G U K Y B V I Q H S Q T M N N O U Q R R M S T Q H J M S J T Q N N E Y W P Q ? M S R M V O L S N R Q F L H H ? O O P R T H Y L N L K K [ R O V V R I M O M M I N N L S S K V X N M G T M M Q O O H S U S J R I I P \ T P G Q H R N U Q M P Q N H K H I R I Y H R R W J T N K U P N T N X Y N Q U J Q S S U R O R Q M N U L N I J L S O R N U N U R S I K R T Q L R R Q U K K G T M N N T N M P N W R J T O Q M O R Q P X T L I R A R Q M K N Q H Z I L U K R K R W O U P P W K R L K K Y B B Q P T L I O R O M K U Q Q I Q Q U I U I P L Q S K P P O Q M P M J Q U N Y V T N F W T > J M J N H R P P H O P R Q Z M I U O H K P K J O U K ? P Z L Q R K Q M M V O I S J M K Q U I S L G T D N T L L S R M P T V G S L L I J H T H N O P R Q W R P O W R S J R W N U O L J Q O S R L P V L E T M Q O L Z M Q U S T R Y L B M K K P H G Z P I J J S Z N O F J N X P L R N Q K N P O R S N R F S T N J M P C O U U O K G M Q J J I R L W P O X T M T L M O L N J S N M R O K K S M S K O K L M K K M H R V K M R F U O X M S L P P U S I T P W K S N S S W H L M P W P Q M M G R P V M U M O R L N Q G J M U M P S R V R O O L M J P P E N N R J H L Y S R M E K N K B R F R S M P O M I A N J S P S P N Y R M O J P M J O N Q T V K K M S R S J E M G S K S S M X F S I O N N L P U X O T R P K [ J E M L L O X Y U F O F P R X P S W P P V L P P N R S I H W J R S O P O K V V N M P O L M P N J Q X M M Q J L S R J K Q V M J K L S Q Q N S P J I L M L N P S O P H O L Q S L L N L H Q J X Y Y N I K F Q Q I Q M J L I P F H F N N T P T M I Q P Q P N J O O N N T Q P Y H L Q O S L K V L N I O S F Q P R N D N G R K S D T A X P Q I O G O L P O M N O L N Q L N N P O I Y G S S M A L R P R O M M E L N O N K P P W O L H P Q J R L J L P S I H M I X T V S S Z J J N L P Q L K J ^ N V X J O M O S H U A P X E I J I H M O Q K N N K O H Q S W O J S J L C M L Q K G L S M P L M M Z N P M T H L I R V V L M J U V L N A K J U O W N R D U P M N I R Y D J R H S O H O M T I N P K R J K R U Q P P L S S Q J N X O O T N U E O S L J ] K N U O J R Q E O L R Q K U O G N L L J N O S N P U X V V S O S O E K N R U S J P O P N H U F J T V M H K R G M Q N L J V U G J Y P J Q Q O U Q Y L Q H K N O S F J P R V V H T Q R K [ L M J J Q S P N Q E Q J U E N F N E P N M K J U P R P P S O S Q J L Y H D I G X S V M J K U N X L K ? H I N Q L I I X R M R J O V R L U M J T H K O R O Q P W Z T R F M J N R R I L D K Q N L R N M R G M N F S L L Q H P O T I T O O H T W L V R J L R M N [ R R _ L F G N M Q Q U D S R S K M M Q O M ] R M R P S O P P R N N U R M R Q Q N P Q L N N K P X N U Z I M M R N M H P V X N O X A P O V N S L O W M R D R P L Q R K R K O S L T K M N T S F L P ] F Y O \ H P Q P \ W K P L P N K O V K [ S S S T Q N O N N Q Q O I P R J V P I H I S J F J O J Y U L X P X L P N N A M N T N M M H R N Z O R U R L I L Q M J K P M X M P O J \ K R P R P [ O O K L V O K J T T P Q Q S D O L I I I Y G U J K T Q J S S M N V V D N F T N Q K L Q P Q S P U R M Z T P H J H J U O S I Q ` T S L O P O T T I L T I T K I M C M O J S M N P M O N M K X Q F L Q O P P T S L H G F L O H P K Q N L Q U N I M T J X L Q S Q O P K Q L K Q T T N G H O I H N P O N L N M U V O M K M O M Q P P Q L M S E Z L U R M M T S Q N T N M O T R W L H J Q Z J O S E Q K M E Z H M O L N G J P R S O S P R F _ M S M R T O O W N K Q P V X F T Q N R P Z I I K T G I X M Q O K J V R R N M T R S K M Q M V P J F W V H J J L I P R F R V N K S O S T U T Q L L N K I O X J K P Q T K K Q O F N L P M I N [ U M R E I N K L L N N O R P O R L U M Q L T S U J K K H P G N T P N P O S O R P Q R V X R O M O Q Q I Q N L J H R L T T N M N J U I I N H O R K V R R O L L P H O P S N L O N Q G D O I Q O L K O S O N Q G J O J P P J K K W R F W P I M S P O O J L M U P H K T O M U G S Q J L Z P R N ] P N F I W T J P D P T M U H P P M W N G Q R F ] V P H P N F [ S Q L F S R P L [ G K N K H R L M V R W J P U P P I Q M V P T K M Q N Q M K Q E X U L J M S U G L I O V V N M Q R F L M I H U R V L L Q U T P Q R U N U U R Q Q S N L K R L O R P R S Q L I U R O P U M L U Y X O G Q R O F P R O O U K O U M P R M N O L K R U R G S K Q Q P T R V O F R W V Q O T M T O L L P O M F L V L R P X K F M S G Q S P R Q Z S K O S F M O S M V M W M R T R U Q D K Q X P K R K M P P I K O I R F K O H P O T W S U U I K U O R O \ I U S M K J M M Q V H S H J Q P F I S K L M P X M T M S S P M R R F L S W K U N N Q L J L S H V M V O O M I R O N M H C S X W P U W T I T M L R R R J Q T M W N E H E O V K P Q L V S M T F U N Y O J S G M K O M E G H M J M R Q I P C T C Q V L L M H Q O S D G S T P H Q E N P H P O W ^ L Q W M I M R M D R I S N M X O V Q W H Z E J V O J S L R H P O M I U N K Q L S N R H S N J M P J S K O P O M H O O M P S Q M [ H R I R O M U R N L N N M R M H M W T P R P U U P R T K P R N R P L E D N G O M T S P P L K S N P P W N V L P U R T Z [ L V G P Q T D Q P N Q I L P L L G T F R Q U L R P P O Q P L S T S U M M Q O D N U N M G X R K O J ` N K P L N L J M K G G V Q W N P Q R J K J P F R I P V Q U L S G O J J T S N L W R I M P R E M Q I C N M R K L N N N K N R Y L I J P W J M Z M N D N Q P M P I R H Q J F N T S N Y P O O H G J V X W S G T G I O Q O J L D L I O R M E R W L U F M O Z O Q N R V O F S I H X M M P T R V J K U K M J P M O Q U C L R S R N I M J N U Q R U L Q M Q H U G K L T O Q O T S U J N J Q R E S K W X N R J T H O L S R L Q J U D Q U B R Y L U O H M N O K N L E W T I P L Z F J O K X K J R G M K J E I M P P O U M Q S P Q M M M H K Q K L B K J K K J N R F M R J Q S O G V O J K U Q H M H L U Q K N Z S H L F O M U P P M I M I M N T M P Q L O J N S G J K L O M L N R P I T U G T M P L V U W S N T H R G I Q O S W P U K T R P U Q ? G K Q K O M K G K K L U E V O O Q J O Q I I O J J U L L G N R V K L K D Y I L K O S R N K H O Q F O T M S O J O I P S N J J H P Q L L J S O U I S M N G Y T K E R L M L G V R U L R M Q O S H U L H L J P J I R P R J R H U H R K K H N V R V S Y Q Q O L P X S I M N P Q O O W M M O U P R N Q Q X M H Z V N N Q I O W X P X P P M K G M Q O N T O R N V R T Q L H K T J R S L W F K Q I [ O K R F R F P G T T G O T M M R H O P F K U M M K L M J L Q K R S N R O Q Q P I I N R X O N N H N R K H S R P G J P L S G O V M R S P R P N L V T N K G H J P F O S I L I L V M Y Q N R S S L U N O T R H P J I O S L Q H Q Q H P V V J N P U U K M R U O S M H P [ W P Q P N K P R T P P P K H L G U W Y X R J M M [ U M K U O H Q S K N K J N Q Q Q K E H V O M W R N N H O P T O N M P M Q H Q H K M V G X O P S L H V N W P G M N R Q K R Q V P K J O S O X H W Q L R O O E Y N O S F N G H K M P N Q R V J S W R R P L T N Q X P G T T Q V R N L I U K P J N P I I N A U I O J O O Q K Q I E G S O L N L I P V Q G U S M P R Z G N L W M N O K K N I M V S N S P T U N O U U V H R V R J K N K P O K Q J P M S M I Q P J Q K R D J T M M W O J Q N S P N H M V L S U Q P Q R G T R I R N W R S M O A E N R Q < Q I S M R M Q E J O Q L I H G K O O I L N S Q N O O S K K I J R U O S O O H O S K V U L \ M \ V J Q V L H E X H N T O S X O C N W O K O V I I W N O N Y O V L R Q V P S S J R W N Q I M T P R R L L J F H J P I K J N S L I Q N S T 7 G O J L Q Y V J S Q U I V W J Q M S T O I P N U R P O N Q L R M P O O R Q K N L W R J I H V S O Q M P J U M N R T Q J J O Q I R Q T K R Q K K O J P N G G V P V X G N K N P J L R H L M Q J Q M U O K S L B I N R S I X H Q I R S W T V O P P D N U U S M Z J P O K O L V U K A Y S U R O R K O N K Q Q P I P Q P F G N M U M P Z Q P L O Q K R W R T P P G M T P T L R E P U L P R S L T V T M U H N P S S J I I L P H O T N H H O K D L S S M L V Q S V K Q U J O O W O O N K K S Z W M L I L S L K E Q M W V K Y R Q K W Q C X R S R S V H R [ N U P W L O U M M E I M G I S N P L L J T U R R G S K M O M Q R O P P P S O F P T J N O U Q M T Q I Q O U P N L O J T M U N R I P F E W L R K L S I K Q J P P O P P T M X O P M U T Q K D F L N O V T O M W K G Q > F ] L U P K Q F J Y K K Q U O O M U N S R N W T D S S J Q V K S K L T T U O Q M U ] H b S W L B H V V H J S J V Q J O M X H K O V F G P R P N R Q G M O D H O L P Z I L O R H S N Z G O S P S S K L Q N V O Q L U L R L J P N V W N Q R Q L I H P T M V H H W Q N N O L F T L T L J M G J N V O D T O G C K R T S J U L N O V U J L M K R Q L P M L X O S Q I U Q S F W M V H R Z [ R R R R N N I U R R O W K R G U G O Q M M K M X K Q M M Z P Q M H N N H N K L O I Q T U L N L Q Q L L X W G N N X I V O E I L J P L R V W O S O H V L L K N M T T G L K [ I O T O J P I Q T M O U M F Q P Q E Q H P M J I S S H J V P F O L N O I P Q C Q G Q I T G Q I M T L K K Q O A I H P J M G V M O O I N R D P V R V Q P G Z U T Q [ O J L Q N P M O M P P I R I O T S O I U I O I P M S J L R P Q S S U L D F W P P H O J P V X V O S E T M K P U R K O P L S I T W Q I Q F P S P Q P H R R \ M Q R M I M E O P W C K R G I K K K W K ] L U K O W U K M N O O R M H V E S P I G M J I P J M I T V R Q F K L L I K P W J > H O H L I I Z N N R U M P L L H K S X X M L K T S P V T O N M L N J Q L M N W T R R M M K Q W U N H M N L Q H F S J N K S I Q M I P F M N P O T L T P M K S Q P F N O S T O S P P O O R H S U T V V S V J P Q M K I G P P O L P U P V W Q I R H N Q W P c M T M I L I Q K J O N T H L H S N T G O L H S N Q L Q P X G M Y I O W I X W S J O L T Z T T V P I K X P M W P M J T O F P H S M K T M O T M J M S S R Q R O K Q N T V K S J P Q J O P T K S W Q X I N R O B M U K M I K I U R M K K R S I N D J P I G L R K S L B R G B P N K D I R M R U N H L T I X ^ L Q O R K P N H M Z Q N N O R I Q S O M S R N [ N P N P P O Q U L G P S N L U O Z J O U H U Q G O K G R U I V R K W E O Z N E O U R J K L J G J G U N O L Q U M O P K K J J N Z P U R O I U O P O M U R T N M N Z X O P J I H T O K L S J W O K F S I O Q K P M I O J O P V R N H X K Q S X G T S S T P L P L N X M [ T L Q N K G N L R S R Q P N M V K K J X O Q N K N E P I I Q V P M Q P O Q O S N N U M S I M U I G L L N P U P O D K R S L E P O M Q P J S H N O T J O Q P P E H S Q M Q B W S Q M Q C P ] J T L T L Y L R N N M O K M N I P O L Y L @ N S R U M D S V V Q Q P S M L W W S M W N J Q T L S G R N U T B J H O W S K Q Q P O V Q G U U J G T L Q N R N K Y \ Q P P Q U Z Q L N S X M J Q G J M Q Y W S O J L K R S M L J L K I K F P F Y H N O N K Z M U O T L P Y R W F S W M P X N J S S Q O M R O Q P N K O I Q Q S O U P N Q T W L O T O M O E N L T J Q Q J U S L O G S M Q R P H M Y P S B J [ O Q R N \ X P W P U L R O Y N M [ M K P N Q K U Q R F H L U K F I Q K N K P R S M N W T S M P I M M Q I L S O P H O P L S O K M O L I S Q F S P S M M L O P O T U J R Q H O O Q U N L M G R Q H R W V L F M K H M M Q M N N P S R G Z P S N K U J P S S S O J P T N L G E P G S H J N N T G E V J P T S T V M R R U P M N M I S Q S R X S J O L P M P D R Q S L H K O M O J R G O Q S M L G M L O P I L W Q R O R P S E K L J P L R R G O Q R I O J H O M F H M P U P R U K L O J P L W ` f W V Y G T Q R R I S H S P I J V P H K J N H F R T O [ M Q K S L D R I G I J J I D I N R T ] M M L R L M W K K U K R O T J Z L K W R C V M K P S Q Q T N J O P U H K N G Q N K H L I S P T J R O N H N P R K M Q H K N Z [ R P N P K P N T R L I Q K W R O O R I Q N X P Q O V I L K P Q L [ L I Q X O M N Q N J K P P Z _ ~! !l!  ~ Z U O G U M O N M M L T K K G H D B R N Q P O L P R G Q L M S [ [ Z T S V D N P O H L U L V H L Q R M N J M K O M O U D X L P M R L L O Q T M I I W P S G M Q U O G G N N T R U R X Z P P M S O J R N J F P K P Q I S S K F N P L P G H V L S N S S L P V H O Q O R L P L O S I U N Q Q R F M P S K M Q Q V M N O N ~" %~(Z%~"  ~ Y S T L K V S R L T E G R K I P T E O K N O N K Q H R Y ~!&!~!' ~ [ F F L F O K Q E Z L R O K O V R A T J T E M W S [ I P M M P J M Q K O M Q [ U S P U Y K M M M U G R H N M M Z O K T N L U F Q S S H S S N U Y N R K I I O N O E N T U P Q O M O D R P K O H N H V P G H U O J T O M J J [ S W C O Q L F T V V! %~1f9B1~%~!* _ T J I L S L Q K K Q N U T T I G O O E P R P I M M S ~" %~(1%~"  ~ T M P P O Q M W I J R K F S U H R S L S S W D J L L V M O S T L V E J Q O L X R M R O @ T L W J R Z G I T P I N S P U Q I V R [ d c X O L T X L N Q W G \ Q S M M Y G L V Q X R M N J E X J P P _ L P I O R > N Q P L L R R V U L R O W O R g!S( 9"F$9A(E!k \ P S N T I X S L T R P S W Q Q R L M O N M R Q H P d! & 2E:c1=& !  a U M S F Z R C Y M W N Q Q M L P O [ F V R Q R U M V Y ^ X Q J L S R N N F Q L N J R M M P S L J I O L P M U S S N U U R X ~! !5!  k Z I H F H V M Q N V I T T J N P M M R M N = P V Q P R J Q ] L I M K Z L S Q P O T N O P N S J S S R S _!!%~2 9h1e& !  ` Q U G L R D S N M Q S Q X P L N T P T L O P U L U ]!z(M:~Ft: (`!~ c T G J P N R K W Q E I T M P J T S T O U R J K R S t! !  ~ t W T O N S O K O L M R N J [ R Q Q M T N P F V S D K K F R P ~!~$~&~% !~ ~ U G N J J I V S S V K F P V M Q O S P Q N O R S Q V O R O S Z N K J O F P O N P G R S U Q P I G O E X ~" %~( %~"  ~ T O I T L Y I O I G R H R O M S T Y W W P Z H G [ H a! & 1~: 1~%~!  T R S Q O Q U N R G R M Z Q U S J P S R P P M O O y!V#~%I#~!n x L U P W P Q V W T J P M W W V R W R H M Q S F R I K N Q S! $~.~5l. $~!  ] S O R O P R U V W T O L L O N M L S H O E X U M L N Q J O J T K Q I O K U W O T M H M R [ O P P M O X ~!*!o!  ~ O J T P U R I N J G F T L O S Q L M J Y L S M G J T T X ~" & (~%~"! ~ Q K J J N R P P I F G N M O Z I M N N T P N Q W S! #~+&0H+ #~!  X Q H O Y T L K R Q Q K L I S K Q Q E L K V R L S K Q K W!E&~4~>04l&~!  U O J M Y R Q S X S J Q P Q T M V U J Q S L L K T W S M S G R O N K O R M I M R L R Q M U N K M O P O L S f ^ ` P O M U X M O L S N N S O M N V K W S M N V I T L M O U N ^ ~! !}!  ~ \ N Q Q N R H H W Y W K L [ V D J W S Q I Q K J K V! %~0%8 0~%T!  \ U G O I P N K I U Z Q I S T M Q Q L P Q Q J O H J U H X! $~.~4~. $~!  V U Q L R Q Q K K S C I H [ L X N I Q L O I K J F R U O K I Y O ? V V F N N K Q I R G V K Y U U M L Q P T S G M R I L L S U R T N P P N Q M P S O R P O M L U G T E N K L G Q ^ b \ L L S R M N X M J R J N T W X L L K O K Q W U L X T R ~#~+N0-+Z#~ ~ W M R U M M O J T Y J R T N L W L O U O D N N Q O P Q Y S p!~$~&~$~!~ u U F O E A K K O L U U P P M L M J S M [ N P K J O O M N M I M R P T P T O Q I P C ] L L T K L Q M Q Q Y R V M J S L K W P N O J J R U F U R V U B G W P O W T P S Z O S W R N T ] P N U W R L H O N J U J L Q K O O S K H E N N R O K I X o!b#~%N$ !I p M D L N O S M X S V N R S G W Q U P L H J U Y I S Q Q K S X ~! !-!  ~ K H P R L J P K L Q R X J P S U J I P R Q T F K K T J M S Q M W K K Q J R J T Q G N R Q F J M K E W Q P V P J S L K J P V R P P S S N T J L M Q W Y N R W R H Q T K M J J H K U S V R P C ` S R T G N K N V Q J J Q b S M H S P U O Q Q Q L X s! !  ~ ~ R O T G F J X O J K R O N L T Q H U ] M K U P S S P J O W L J O _ c W K R L P R O U P O M R P G L K V Q X R N D T I M N O R P Q P K I I \ V O N K J Q L G F K K N M L K I R K U J L S L O R P M H O V K K R I X N T P T H U J P H R N Y Z I N O Z L I Q Q K T I K Q O A M N M G N H P N O J O Q O S R M W N G L O J Q L W ^ \ F O P M X U I S V K P P V R L M L Q N C R J R W V J N M W U _ K K X Q X N M I N P N Q R J L U T T S U R M E R J S O B X G Q R M E R I S > K Z R S O O U O P K M N R G T U O H Y N S N Z Q M G K O O G P M Q P S M T R L N R P P V O N G J O T W P R K S T N O T Q R X W S N X T P S O Z R M I S R Q I K N R S R J S Q J W O L E N R E G G R M S M X P P K L S W P N L N R L Q M S L T R M M V P F K L M M R N G U T U O K I L O G D X J W ^ H M V U N Q V W K N L M T Y P L O Q G O G N L M R M N R M V T M W N Q M W V D P M L W M Q L L P Q M V N T S I Y Q U O K Q O N J H S Q S P U N E O X W N T K P S T F T N O K U K V V L U T J N < I U I K H W S M L S S X L U O L S O X ] S M N G W J Q P P @ T Q P M J R Q R Z L O K O J J R G O S L U M V R F J S W S T S F V X F J J S J K J V L J N U V P O J I Y V J I K R D H H L Q Q U N N Q V L ^ M Q Y O H Q T P S M O R R H M S U P L E O O E Q H S ] T Y L Z N V S L J N M H P I R ] J J V N V Q R L [ Q M T N K M P R Q N S S H T F T H C M S I T J G Q N F Q L O T M S N M I R G R O L N Q P S P [ R P E R P P U Q H L R P L U Q J [ N V P H I K K T P F J K U M Q M U ] S D N R G N M W N S I U K K G U L E Q R E M S N L N G @ G J V K G O W M S K T P Q S Z K K P U M N F L R S M S L W M P S P H K V J M R P O P W U N F Q L S H S R T L T Q L E P S U V W P V D V V N U J J I F N M H W N U F S S N P N P K H W G S N R B L M T Q D R Q O G J W P F T V K I S M J H M ? Z F G K L P S N O M B T K T P Y G F J W S T Q N E S R G L K R T L L T Y R J N Q L M P L W O V M O I T L O Q G N T [ S A M V Y L Y O Q H X J Q O O G L R K L L G M H U I O Q Q O O L P Q Z R T N O V M N L Q N S M N J P M M S K Q T K N R P U J N N H R G N S M W L S G U N U K G O L G J W L L [ Q R N L I F P L N E ] V P K N S L I O V X S P O L S C Q Q H G I O J P S L K M R L Q R N N P U J O H K I J Z R G M K Z Y N T M H M E F U G N J U P M O R S N P P O M M W N Q S U K S N N N W T O N J M M M P T O S W Z J T G Q W D R N L U T K N P W T L S T U P I T M J P R S E T S N T U T U S S R P \ N U P U U T R M P T R S S M L I R V O N Q M K X E L S P R M L P Q V Z U V T N L M T L J S O T E M M S R R N N T N U Y Q H M N S B V \ O R O L B P G G H M R L G N X J R Q J X M M N Q T V O K L M S I Q N P H P G M J P R O R L P J P N E T J R K X N O H N L R M R N Q J X J P R L G R N O S O Q L Q R N T O P H K N P V O N H G I L N V V K H W L ^ R G K I R Q S R E R Q R A N T M P U M W H S T C S N S M M R Q \ T Q ^ O N R M Q M T K J K M N L N U I T K J N S I V O S M D O O M _ P Q O T N N M R L F Q L S G L L K @ S F F O N U M S M M R O T O J Q R M O N S W R K N W O O Q Z T Y P P W P B H I T R S L M N P O L J J H W U P D \ W S O K P S W I L N H L J V L M M Q N T P Z L W M Q S P N O [ M O O L X J M S L K P Q U P T W N R G P N K F S T Q P G T Q R N O O V Q J X L L I U M P H M O \ K Q R H L P Q R R S N L N L S L L T M R J R U O G R S K R M M R T L K V L P O K T Q S V O P S O K K S S I M S P L \ X J U Q M O X L I P R W J Q U P N G T L M Q O M O I N O P T I V M T I P L T V N W T G V W J M S P P A J J P b T H N L N K O M P S N J Q O M K N Q R F W V J V T N P K I R X O P S T G O L X C S U I T M R N O P Q P R O O T M T T H J N M T H M Q J L V E Q R V L L O O Q K H Q T L O R O R S P D O G E N Q P L S N [ K S O P T R N F K Q P O O P S O Q H M T M P Q K T K S J N N O \ L H S T P S O J J L P N O P N N M K K P L R G U N Q J P N O O V J V M P S S J V T K H K N R U Y I H N U K C R L R R N S O T R T X S T R L R V S P L K Q O P W H R T Q R H H V M L S Q M K G M U T P X N H W H K I K S S X I M C X M O P P Q I V N S O L L L O Q Q K S P J R S J S P N U O W R R I P P L P O W O S K P Q L S H I U N L Q [ L K J D K Q P O Y P X X R R O U N P O D S J N G G P I U Q T R C Q O P U M O P R F M M I K U Q N P Q Q N K P K X H L P K F M U K M W H V J O W M W J Y N Q Z U L F Q T R G N S P M V M F S M I N L X S K D R P Q G L P P K Q Q S Q J T L T Q T H U M C M O J U V L P N J N M H F R L P L R P K N M N Y O S K Q P E M T M J P N O O L O I P Q N J X R O M P U Q X L S W V T U P _ J U H G G R M S M K S K Q N H N N O Q O S P P S E N O O N R L R I L W N Q K L P K V X R I P Q N Q R N P S O Q O V I O S N O F M L L Y V L N Z O J G Q N F N V K G R O N P L T U L Q R V K I I M K K M R Q H Y N J O Z S O R L H U [ Z Q P S O N G O I K S L N R K L L L L T R L F R P L M Y M V M T P G O K Z U P N L K O M R L H I Q V N G Q L L R T X Z K D O O H L Q G O L L N O O N R I N G Q P N Y O H K K J G Q O P M O S P J T R N O T O T R V Y Q M P L J P N Y I N L Y U ^ N S M M H T R X M O N L P V M M O R K Q R L V N O J R L L M N O H P N F R I Q L L Q G X Q N L L R K J X U R M O S Q O L X X U I L M H L T R K P H V J Q J N H Q T O P O T N S B L M I R Q W J T S K R U M Y I M L L K P T Z H N Q D M I O J X H Q M Q E Q [ V S Z W T D P K P K Q P F W J K T S U H U L O Q K H R V O ] M L N J X N M N N K P Q V G K S Q I K T N M S K O L ? P L H T N U V W N J P L Q S R T T N P U F L P N Q I L W F S U K M X S Z W S J U Q W I M T K O Q K O M N Q Y D F N U U T M M T R H I S O P X K T N Q O N Q O R O Q W M R Q S U F S H K K S H Q M K T O I M P K H M O Q M L P O G P P [ M S K O N N Q M H F N J M O P K R H T K T R Q P P O R F L P M P F N J S O O J J P Q P U V P T V V P O V Q D Q K R D Q J L L P R J M N Q X X T L D T L K T V P V O S [ M S O V T P Y K K V J K O R J D L P N D M K N L J O K U N M T S K S K N \ P T S V K V K J J U P X M N S Q M M R S T H O M U K W T X L K Q V R V R T N T Q J I N P J J V T L R N F T L P V M Q F Q X T S V T K S L L Q I N Q M N P L M T R W M P N T M Q P I H K M O L P J R L U T R S O T K P W N J R N L M O H E ^ F T S M N S O Q P O L G Q P L H P M I Q R S I O O Q N H P R P K S N R S J W T J J P Q L O Y X T O F M T S Y U M P O N M K O L R S M J N H N U M I U V Q W G O P O Q S S I M S X O Q M M V Z P M L N H P E P K P S S H J J R G G D U O L K R L S O N K S P H O M W O J M S P P M O K K L U N T N W P R M U [ S S V J V R R V R I J T S S S P F R K Y K R K K R J P P J V J I L R T Q Y J H Q R M J J Q P L Q M P K L M V V M K K O