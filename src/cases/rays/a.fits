SIMPLE  =                    T                                                  BITPIX  =                   16                                                  NAXIS   =                    2                                                  NAXIS1  =                  160                                                  NAXIS2  =                  128                                                  EXPTIME =                   60                                                  DATE-OBS= '2027-01-06T21:00:00'                                                 END                                                                                                                                                                                                                                                                                                                                                                                                                                                                                                                                                                                                                                                                                                                                                                                                                                                                                                                                                                                                                                                                                                                                                                                                                                                                                                                                                                                                                                                                                                                                                                                                                                                                                                                                                                                                                                                                                                                                                                                                                                                                                                                                                                                                                                                                                                                                                                                                              X L M P U S T U S H D Q R Q U H N Q R U Q T F Z V R M L T Q M Q W T M Q Q L W L O K H Q P J U J L X O J Q M L M G X U O L J K S K X I Q G J Q M I J I Q V J T I P N J F Q N V Q J S N S H W V R J N N U L Q O S K M J S U D O L Q P N R N S I P C T P I K R L K L G M P H T V N O O O P S N L T J L P Y S S L K N W O N J D X P L T K P E R K J N P L T L P N N M T J O J M C X T ] V N K R K M Y > L N S O I R M V J M S M J O D N M K I R R P T T O R B M D S M K O R M Q N O R U P R K Q S R L J G M S P K O P P I U Q V T S T R M K L N G Z Q J G O O M N Q U Q Q M M H T N U T K O R P C S Q T M I S W V U P O H W P X S K N O Q C [ L O L V J K O Q M W Q T T L V M P P U F L Q R H Q P W S R H Q T S L R T M P U H L L R H O O V N T O K T I M S J U O R O Q S E U J P L N W S I Q C S T L U P R I Y S P U U O X R V I T J L L I ^ M R M N V J U D O N M S S P R S P O Y T S U V Q K Q Y K E L E M V N M T O M S T V P U K M E I T F Q U V O E J S S I J S L T L S I M O Q N S K M Q R S W N P Y K H T H N S M U M M E S F P J L N S U V L S L O O X K M I K S Q G _ E O G N G Q V X R Y Q K K U L R Q U M L I N I R M L P U U J I P J N N P S F S O J R Q M V O N T K W M M J M S Z O S L R I T K U L L N O P O L N O H N M L Q E T N Q Q P S P N @ V G R M W H Q J I K J N O P J M N L I N O B F U M M P K N U Y T N R P M K N O Q S Q U T L V P I P M I K L M O V M P V I S K Q T I S M S I R R H M P J N O Q J Q U L J D T Q L R J T O F N K S Q W U P F J P O D M Q Q J P H I P P P J G S K H T T H Q R O Q [ Q N J G L P O M R O O H K N X K F Q S O M M Q M P U O R Q K M M R S Q Q T R T K L K F M Z L O H J L Q G R M S N I Q G U S P L L O L P Q N M L J O M Q M R Q L P O X H Q T J P K L T L V O L R S T I U N R W P L T F U P L Q Z H I M M R N G M K P P T M O M K V K M H T R O Q O J T J M A L F U T S O N M T R K G O V H V I R R N U L K Q Q K Q O V M ] M N Y M G R O S P J K O O J J S K L J S B H U Q S P ` H V Q T O Q K L V T P H N T K G M W J O U I T M K S N M P T X J I M O P N U O O O K M L H W I W Q X W N S N T Q N O R X Q Q U P O W V P P R L N E J U R I H M T K L X H C M O O H S [ M O D I H P L M I M P M S R K L Q E S Y W J R U X K P B F R J M Y R P N S P P M D N U O M U R N K N D Z P S S W L L L H V K O X M P R H N X H H J F O L N Z R N P J R I Q M X R V L M M T P L S O M G H S O V M T T N L M Z M R M W W J I V N J V U X Y O V R K O M M T R J S N P Q Q T L O R U N N U X P K S K O L U W W K O F Q O T R N V T R I Q H E Q Q N R M L I U I R P F L T R T U L L P I K O W R F F C L I Q M S N I T T M E K Q N P R M R T Q P U U F V V N Y U M F Y P Q N D I Q J N I N G R T P L X U M U S M O L Q I [ O Q N W O D M N M Y O W G X D O Z U Q J M M S S M V Z U T N R M P O U H Q V J M Q I L H O O K Q L N N N N N N O Y O T M F K V D K J W L Q Q K M L K L L Q Q P T R Q F I O P T U F Y S C M M I T L O T Y H O P K F L X E O S U U K N K T K J Q L L O N X I L P L M M V R M F H S N D S L Q Q R N L P H P T U G N L K P J W R O P U T K X E U M K L U S Q J H Q Q P T M O P N Q I I M Q E W L U X U P N K O O M O V Q J S U G M R I M W O H Q L N L L P R J U K G T L R S Q ^ @ Y M T H R V H L K R S K F Q R O J Q O R H K Q X S J N R T Q N K N T X Q T J Q Q R K D L Y G S Q M A K M R Q G M Q M L I P T M O T K K S P S M R R S P L R L H N W J N U K Q U H X S N O U P U S K N R L N M R P P S P P S J H R J L S N R H Q T R L J I T Q K M S P L U Q R Q J S N I L J P H H O G S P T N L N S I P L X N O S R K J L W M O L Z P P W I C T O L N N K P M K T W D N P M T N P H K N W K N O N K S Z M Q T B K N S G L O Q M O Q L J P I N O M M F F Q Q S P J K S X P O J Q M M D C I K P T M J R R U F U R V X L J P R M N N S N T S O M Q K Q T K J G N Q T K J R T I R S U ` N M S J N V N R K I U S H G L J G L M G N M L P U N K M Q M Y S Q H P R Q L F W T R I R R N N Q K N S O R O R X T J R K K Q U J Q Q L N P K P P X M S T T Q X P M V N U L V N K P L X L L N Q O R U J O I W U L K M L I Y O ] S P P P N P M J R N O U J Q M M Q G O C T M T K P U R M U L O P O J O Q F N I O L Y W V U P N O P P R M L P I Q L X V R R E N Q V V S L I P S G N R M I X N L O D F O R H R F L R M S M L M T I N C T S P L U W R H N P P W S P N P I W R P T P [ Q L Q Q P P P K Z Q C R E J P K J K R [ M M H J N K E Q G M N M V L N H S M R R M P K P M S R Q M M M L Z T T R U I F Q Q L R N O N N T W U P K T P M J P V M H H T F U T Q M V T S H G L V N O D M J L R R U Z I I M K T G N J N R R R P L L O J E H W N D N I Q I G L L M Q L I N O D M N G U J R U W Q O Q L K Q V G M S L N V N S R N L H N M I R I O L N J P Q R D M M I L I M R I N O J K I P T Q S L N N S \ W P O Q L O O X M N Q L M R W O S K S B Q I T N K Z O T T M M M U Q L N R K M S W K L R Q I E O O J K J S R O Q U J D S X O Q K P L O Q M L T R T H J N P N M H I L U K M N N G G M H W Q O N P S O X O A N Q P O Y P X N R N U Q H M T O T L Q G V K S R I F N U Z [ ^ X Y O Q P K O J I N R Q W Q N Q N S E V S S Q O S P S R G R T K O K O J V P L M S W N L Q P K R O M Q R T J K L K P N P Q H L U Q X W S T D O Q P X N M L Q F I J K X L Q M S I J H M O V R R V S O G Q P I V V Q W X I R I O O O C O T M I X Z P L K R J G F N P P R R O P T O W Z O O T N N I N I O R G G R O O L J L X z! !3!  ~ W P R P G T P P P O T X R T L L N K K P M D L E E J P N D O J P G S P O N S N N R K I Q M N P K V P L O P L Q L V U H L R J H V R T H K O I S M O N L M P M L X S H L W M O S ^ a L H J L S M H H M S V U K P R P S S S N L J S S K P Q T K R [ V N J L Q M K H J N E K P Q S V S G K K J T J L O N L I I J K O S [ t!~$x&~$<!~ z O J Q R P U T O I P M B K J G K P I T W S T K R X O Q L Y L H X N J N H S G T N P M K T O K T L [ M S N [ P K M O R S J I V R R M R I S P S N N R P M M V M T S G U I O M { ~!  ~ q S R I K S N P T P O L J L X N P V T U T N W S R M L F M Y N V J M X ^ ` ` Q M J R P P Q K S L H U X P L K K H N K R I H Z K W! $S-F4 -~$~!  W K Q S T K K E P T M C F L U O N H Q T J I S P J N T E H H R M S X F R K K P J E I N X S O H N F N P R c g \ Q L O W Q I S C R N Q J P S K ? T H Z M O N T O R I W T U v!b#l% #]!7 n R P H W L T P O S L O K E D J Y U N S U W T Q J N V P Q Q J L ] ~! !a!  ~ V P N O L L A O O T N U Q R P O R T T K R M J B W!'&s3~<~4 &d!% Z P H V J P T N P E O M U J J R Y P O P N T [ Q N M H L T M R R V O Q M U Q N O R O L V F S R H O W X ~! !i!  ~ U F K N F M R K P G F L O N M O W F Q M D H P V B O U U ~#~*l/q*~#~ ~ [ N M \ O P L S K O N Y J P P K L L I N R Q L K F W J N Q O L ~!~% ' % !~ ~ P R M M J M M R J S X O O Q P F J O L Q L T M Z ~$_-~3I. $k!  W T O G J M V I M N H P T T Q S U X P O K H O R P F O M L U I T Q P U O S Q S K S P M U E K K F V S ~" %f'~%i"  ~ U K U S Q U W G G X K Q N Q R S S O S T N P R M Q R Y! % / 5~/ % !  Y L J I T H T P N T M Q Q T A P L R O O T P S L S H H K M R a! % .~6 .~%#!  ^ O I T G R O L L S R N O K P L R C H K N K N J y!~$l&n$e!~ ~ V ] I N K O U S S G [ M T J K Q F H L M P R J L R O S J U M Q O X I R J V K Q R R O N V K H O P H U! %~0~8l0g%~!  [ J P R I L P O O Q M N R O H V T J H N U M Z G O K P ~#-* / *C#r ~ _ J R J N K M N U O T P H J Q N R N U K O T D N L T I U O W X!+' 6 @ 5~&~!X ] Q V N S G O O R J T H I M C Y Q K G N I N J U N u! !%!  ~ Z S F P O K ] E O O L L O H V V X Q R O S G F T G L L F [ L N J I T L N N O M M Q Q S T N L Q Q S T a!`'~8~C~8~( !~ [ P R O U N I U H O S U K J P J K V F I Q Q K H Q L P f!0#d% #H!: u M J O P M T D U J J O I I O L N O P N K X N P J O N D Q J S _! % / 6 / $~!  Y Q N K L O E R S N M J M O O P U S M R W V Q G P Q Y X Y L Q P R V N I R Q X L M K O Q S L S K S J L V H P S P F N N J W P O T P O J S U S L F V N M T T P J V V! %~0F8~0~%T!  V L Q S I [ P O R R N H J V S J P N W E K S W Q G O F \ t ~!  ~ v Y M K L Y U L X O O R I T M P R P J Q H N J T H J U S O Q O M L ~!~% ' % !~ ~ Q O P M W M L O N H P P S T J O P P M G J K P P M O I O P P E H X P R P V J O U H [ I O S Q N Q Q O K N H K V T M N M E N R V K V R M O T W R I M P O R Q E P N T ~!~%~'~%Z!~ ~ ^ K S M K P L Q L O P M P O O J R K W L T Q R N T J L W K N [ ` O I V Q H J J K [ O M P O P R U R O P Q O Q X O N N R W T T M J L T ~! !L!  ~ R L \ F K N R N J G N V T H H I P K J M O I P O U N R P V F P B N O Q W I T T T U K A I R P M Z K Y X N F I L X B K T Q T E N Q U O T N P O O K \ E N M I W K U Y V O ~! !q!  ~ b L L Y N U G R R P Q M P Y Q P N P H G X V R R S L S M M U P P V X Q M O P F I T P V W E R P M O U I Q I N K V S O R Q I \ M G S Z E \ _ ` T N M U G F P I K J P O T R P K M N K N T L Q W Q U V R V I O O H N Q H P G H O W U N T T U Q I M U L S O U Q K S P R N M Q I L S R M R W R L G N G I K W J E G P L \ L K U [ j a L M J M M X R L R I K W O R O P R K M P Q R K O P S T R M B P M J F L J O O Z V R K T N U U H U R K T M Q Q I N P J Q Q J L R O I T K S R P T N L M N P N V W T O L O O R O B a R P L S L O C H O N O N L T S Y T N O X L K O X N O J R Q T Q L M T O N K K P I R L R P N R P K F Q K V R I R P V Q K N R E W N Y Q M Q Q V N L T N R U N P J L S O J L L K Q N O O N Z M X M \ P L O Q S Q N L Q R V M O R S O Q L S Q R C W W F S U L R M Q T K I Q N Q H R R N M H O O R Q N Q Q M P Q M N M Q R Q N L L G N Q H N G M @ P R V U I S Q U J ] I I J U J P K J J F S G J N O N M M V Z N T J M E P K M S S M M P R S M K S W U M N J O T U [ N Q U W N T O W H T Q P D L J E Q Q I H K M L G L N T P F R W K M R U Q L I W L M P Q S Z U Q S Q M J T S Q L R Q I O N V K R S G Y P T K M S B U P L P L M J L R P M S P J W K W V O R R K N W [ L L T L S S J Q W I L U E M Q J T R N N G M M O S O I G M O Q N K P Y Z N L X L T S Z S K \ R K O G M T U Q L O O P T N Q M O L V P L Q O T [ S J G R Q R V O [ H G Q G S L V L J O D R F ? M T S I P N N Q I Q L Y R T J R O O T O P V Q Q R T L O O O N N Q H U L X J K U J P P M Q ] R Q Z Q N I O L P L M N Q O K J M W T P U N W P M M M J W H C T P P O M Y L I M L N M N Q K N T U G F O J S O R S T J N N N O L M T H T P L Q M P J O X J O T V I Y P M T P P Q X N Q M L O K O L X A J J M R J U T R K G I P S J S U N V S I E P O N E O O P I O K N [ T L N P S J T L W H G F P P N L M N M G N V N Q R N Q H C V P Q I N G G X X L Z N N I N I X J U I R N Q H N N T O N S O T X M R R M I P L V P H U W O R O M J V P R V Q T R N R P S E L I K R F O M N R V P L P P P S R G O J O T U Q W H K G J H M P M P R N X S S W P L L G Q P G H R N Q Q K O Y P P K O O R I L N Z P N S E S Q R J P O O V O J U U F [ I I G M O H N X Q X S T R K I X O S Y U T Q L U I P V F _ S R L K I G S X T I M Y J O S T H N J T Q I S P S N V O L K Q N N K V N M O O I M L R K G J Q M L L Q X E K L I X P I J I K [ Q E Q T K V U M G N O M N S O P G L W Z O N L W U K O S Q S N W R M N P K I U S P R [ S N O J N J O Q O M X H R O M G N V G I Q I K O J N K U S Q R K R M R P P O Q N Q F X H P O O J H U N K R P G R P K S Q M N N P F H Q I P K Q D I T H I L W N P F R I R O I I O W N U S K a I K U L M V T L H U X J K J P K Z V I R A H N S I S Q V Q N R K I T O P N V H O K M S O N T J N L F N J K Q F Q Q Q Q R J I G F R M P O I S Q Q Q K S T O N S Y L L O L X N J S R Q K R M O O W I P T S X L M O V I P R S G V N O K U K P M Q Q P M J Q X Q T U Q N I N U K I Q Q F Z X F K G P N Q J I N V G M Q L N M Q R T W L S G V U L L J M N ] Q J T N Q O N O M I I O Z L R K I P M X I P M V B O S Y J T V M I S V S R N T T P U N H N P L L N ? R Q R M O L O L T U I R I O F C A I N O P P O M S N M X P U V J V Q U T I N S S L R P Q Q P T N T L S W P N U J V S S I P S M M U I I H S S I M P L U O Q Q M O S V P Q U J R N X T Q J O R ? V Q I Q M P L P V S U K U L F I V L [ K K M H M F N Q L Q P M Q N J O \ J M P K R K L Q O S O I Y I X J O O B P U Z Q U N Q R R H O P S U R F L S N M A K T S M N J A U H M P Q M N K P T H K S L V @ R O N W V N P K J T J T K L Q Q O O L X M H W K T S S P D N Q R U L N G I P P M O X P T I P N M V H _ J M Q K Q M K S N K T L Q J N T U O R P W P T G M G Q P Q I K S B N W V T O P L L R U P Q L X G H D R N U I R Q S F N P M S J M M O K N L R P S K J J K W P F L X P E K C F I X M T E O L Q T K L U R G [ K S Q H K G S P S M N H S O V P R O M Q G S S N N P O W Q M O H O O R R N R K Q T L T V K J Q R J S W U L V M M M J V I S O S G D N S P K P J J M J I H M M J R G P R M V Q M H \ M P K T R T N Q S S M K N O T E J L L V J J \ T L J P I L J Q P X B J Q E X S W X L I W T K E V I R M M L Q W U N P L T K O L I K R M F O Y Q O J K Q M I H M T N H P R N O L P Q R N H R L V M R P N K K O P V I Z S Q N J D Q O L M U O O Q P S Q F T N S U J N F M U S S F M S L R L P K N R I P O W L J L M L H K R L W T L N W Q T Q T N L K S M S H R U U T S W L T H N O L O O Z L T W I P Q L K Q X L M P M M Q U M Q O O Q K K I Q P E R Q Q T X O P R I G V I I N L S @ S K P R P I S J K O U I R R M F O M I H U S U ] M U N I N S Q Q N P I C P L M P Q R L K H U Q O R N N O Z M [ M [ I O O G U W R S P O L P Q Z K M T W B V R T O O U N M M H S M Z R L O M Q I O I K T U S S K Q D T O G H T E Q R J Q O K O Z [ J R N Q Q I K K W J V P H Q N [ T N S L I O T S J A P T I J T Q Q J M X K J M L O U S R P F U U A V R T ^ P M G V S L P Q R R N H W P M P M K T J K K P O I F O Q V L ] W K K O G V L J V H F K O X S W U G M G M L W M K P M O G N L I T C U M M N Q J J I M O S S O S D Q U W P R A O V P N J H M P L M J N P U N K S M O Q O M P P P P O I P Q Q T Q O N Q M C Q P L O L S N N M H O Q K M R G N O Y S G M T Q R S P U S I N M H K M U O Q O D K P P N K P Q I S O K N Q G N V T K K Q M J M L L M K P L Q P R I L H N Q I O N V V S P R J S O R P Q K M T N P K R P P Q N Q J O D N N R K O L T G M Q T I E J K T R D G K P S G R P O N K M U N O L O K N R S M H I Q S R V J U N ] C W ` S U L D Z Q N I N L M G N L J Z Q V T O N K N R K N X P N K L R W G O L S P K R X Q P P O Q J R M S K \ H M N P P L G O H O J Q O P J Z V R P N M T M R R [ L E V N M K U J Q T U U I L S Q O U N R V Q I K I Q P L R N K O M N W V L K N L J T L N O L W T P J Q K M I E E X Q \ R P L O K T M N R Q U Y H T P M K K P E L S I R O J Q Q M Q K E R B J M N J V L J L K Q H N N M L G M U J O V P O Q Q L Q W M S O C U W T Y I G X T U X L P I W S F Q H N U D Q M R X T O J J S R P S O O E O R Q T H P K R B P O R T J O W Q O R O J X T H L R S V O L R G H O H P O L K Q Q C N P M Q S M R N Q K T O K U X N V V R H O R N Q L O P T R P O L M V Z P D R K T O R S O M J R T N S R W L T L K V M S K E O H P Q N N M M N Q S T P N N @ V M L P L L N U H B R K P R U I O O Q P Q J Q R H H H O G J O M K R O M R H M L I J N M R N Q O S Q N W P X W Q I U L H Q Q K T J G Q U J R Q U L S P B I L Q N Q N J P L M U U S K P G P I H I V C S H O K N O R P L L N N V L W H L R Q V K P S R O K R Q M J J N Q A H H I R Q O N G I D R J W Q P L G L R H K L L R O I I R M I O R F N P O S K L N H H @ U M M K J O S K W R U S P U T N L O L P T J N M Z D O S S A L P M K J U S P F K P J G M Q K T G G P B H S L S G K S N K K S T S R K R U K F J O Q R U M E R V Q T S H Q M I O M O K J J R R M U H K T S I H T L Q R Q N M I P L ` Q J K R H J [ R Q K F R M O X Y P P T K N N M K J U N L W L Q V O Q L J Q R M Q T Z M I P M D C X R Q J S J J I T O N T V O O L K I P D M M G P U V K K R A S O R L P N U S L M M S V S G T H Y J G D P I T O G D U V M J U R T P I G I R L S M P H M P J J O S K Z G Y V S W J P R R M N N S N N Y W M V J U M O V N M M K W G N Q J M Q U Q P K U O M O I L [ N N W R R X M R K U U O W K S O N F G R P R J P R U G X Q R N S R K S Q P R N I I G K I R M R \ K J N J J X S S U O T O Y Q Q J P O P Q O X B J [ L O O N R P Q M O W J E N M G P M K P Q P J Q U L Q T E P L S H N M O K N W P N S M H N R [ N S O P X O Q F J O P U S O N M R R O W N L T M M S ? J L Q L M [ R K S M Z L P K N Q R J M J P N T K N P P L O P I O Q V K G K O M K K N O J R Q K O S V R M L Q S T L H F X O L U S W R I O L U U Q Q R E K G O [ I N R M Q L V Q P Q L T W I O R Q D Y J R P P Y Q Q J P V M P Q M M Y R K T Y S R P N T R Q W K N P J K Y L O N H M I P K N K M L T ? L Z M T U R Z H P S I G X L Q V W M M L Q E K N M V U T R R Y L Q Q K T L M S M P V M Q U K P U M E O L W M U P O J P M R X X K @ K Q L P O W M U R P O T O V K X N K H U N P Z N J W X I P L I O M P K L L W K U R Q J P D L O N H O S D S P Q M Q K L V W I H L P L K \ N P U L Z U L C R O I M N S M O V S H L R O Q K L Q O R L Q L J L R M [ P S K J Q F M P R L L V M L T N J M U \ L Q L T J I Q K V S N G P R F V O R I K E Q Y P H S O Q U N O G M N V U V T S L G K L O P Q M H C W K O L Q U J S H O T Q N G Q S F N W J Y U O J I P F Q Q Q S X Q Y > F K O L N V L M H L M S L W Q M Q T N K N S M G N M K L V R U L J I S Q L U H U L J I T M N T B I R J L P M X W W J T P M N M S F O X Q L P P H Q L P J S I K M V N J K O N L P M Q L L C S T O L N D X E I R T R Q K L L O I N S W L J Y J N O N N O G L S K _ \ Z L L L S R L S W N J L M L C O T Q L Y J K J G R N R P T N M N G J F Q Q M V Q J P K V J G P Q O R M L N N R Q U G M P L O I E R P K P M I K V L K O G T V Z V P R J S H J R L S M O L H O Q J U O U H N K N S P R O V K Y P H R Q V T H [ H Q Q X P G J I J H P J N Q K O M Y H Q N V J Q ] Q R K V R S O G P F U R S S i ~!  ~ k I H V N H Q K O I W P M G L Q N M S X M M L L J M T R L U I O N K P R L M J W M O T L P I Y O T G K H N Q F L T Y P J O N F P N O U O M Q K Z T V L L T O W P H T H I L J J O N M Q R P U U M R M B N M P G V J H K M L Q N R H T I Y B S I G V R M W Q A Q S R U S E Q W P F S Q I V R Q V V I Q T K W M R O K V T n! #=$v#I!  f R O U V N I T T O J M O Q S S S U R N T U P O N S D R L N H M J J W L E R O L R F L K J I M U K V J S O Q R ] ^ G X M J O U U F S V R J O R L O Q T P P V J X Q N P M P Q Z T ^ T W S M P R T M O W U K Y Q O L M L K H Z X P G [ M V N Q J O T L H J Y O U K V P N N O S N L Q O R P Q P U W P M Q O M L U I T R ~#))c-})p#  ~ \ N P M M S Q S N T R I N S N N K \ Q O Q J O [ V J J U T L Y K S U H L K J L O U S Q C O P P O U \ R T }! !2!  ~ X Q M O O Q I O O V D P \ P X W V S Q P V G N Q S V S n! !  ~ g I Q T M M N Q L R R T U S L O N O J J M L M Q R K O L K S O Q R ` l ] U K J S Y J U H F K J P L U R J T J U T R S O L P O V R U! $T. 43-~$~!  e K M W J P U R P Q I N P W V Q L T Y F O F V I J N O J O J F O P S Y R Q Q P W Q M N M S Q M X J O V {!~$~' $~!~ ~ K S H Q L Q I N F X L M K H L I B P U Q H O N V I q!\$ %~$ !~ ~ Y H L E L U U I N H J N Q N M H M S J V T F V W R T Q Q V [ ~!)!y!  ~ V Q P S R V L H R R I S O Q M H J Q J V P T N O P H Y P ~# )d-t* #K ~ S L N W G R W N O M S J H V R R I T K K X U I K O S I N E M N R Y L W H V C O O P K S H J W Q E R M X! % .~5 .~% !  ` L O J L M C Q V T P Q M J P H P V R Q R J F L W! $ + 1$, #~ ~ S T Q Q R M C G T S M O V U I N P L U O S F Q M U I S P S ~" %~(J%~"  ~ T W X S T T O Q K I M R I I S G M R S J N T S Q Y Q P w!C#'$|#O!+ n S H T L N R V J L L Q L X H X Q J P P S R K R V T T S Q Q P N T U O M P J K J J T K C E ^ O P Q U M \!P' 5~? 5k' !W U H R T N Q I N Q P L J P S R S N G S W K T T B U! %~159 1 %n!  b Q K Z N W N L J V R O M J H S S U ^ F V R Y M M N T S Y! & 1p9~1~%~!& T Q R E M L O X N T N N T B S T G U Q Y N O T U O O H N o ~!  ~ m U O O H M I R O N K L Q N P Y N S N N M M F J R O N J P J Q T J P M O Q M Q L K W G O N F P L N M J N X! $~.~5o.z$~!  O E O Q X N O O P O G O H N K M U X L J S M F Q ]! #~+z0~+b#~ ~ W F N I P Q Q U O N R S J P U G S G Q T S N M S T I S G g!~(,: E~9 (k!e X J T P Q W L R U N O M K P X L O V T S I V Z X N T K O I M X O U I L N L Q T K P U M T T P R X J S E V K K N T P L Q H P R O L G G N T O R I J K P J R D I O L D J U R M ~!~$~' % !~ ~ X J U P K Q R H S O K W M O P M I O Q O I I Q N V l!o#~%[#~!d m T O S P O K W B N K I M Q T G N X O P X M S P N T [ O N X! %~1~9_2 %~!  R R N C L G N Q J Q M P L Q O T Q N O Q O O P V K P M L G N O R S N D G P O L Q S W U Q T Q R X L Q O V N R N O H R P Q W F I N R N P N O ^ T K V K U Q V N O S R P X G L U ~! !G!  | X I S G S L L M I K R P P O K W Q J R Q J N Q U H P Z ~ ~! !  x X N U H H S S T P S P P O R Q J X Y N N U D R V S N Q H L K ~" & (h&#"( ~ W K N M O V N U K V L L J U U L C T I Z P Q K M N L Q W V S U G G L T V R G N S N L Q R R N N S K Q Y N Q L V J L M J O N N U E P R C K N F K J O Q F M O T S = R R I H R S Y R Y g X N J O M P L N K L Q N S I T T O N Q S U S L G M U M H J V f e M P S D U P J H T S M Y L V S M ` Z N L P O L N T P V O R J S Y ~!!!f!# ~ V O Q L Q I L P K I L T K P G O R L J G < R W I T N O Q L I K N N O F K M N N P M H Q M T N I L O N N M H [ T E S M L R M T R S J T U O F O J Q L I O Q T E M R O V M O Q V S O B M V M U J O I J V H M P M H O F W P G L D P J M P Q J T Q K K H N X P S M T H L V K M R H P T G ] I N K Q H S P H J R T M M F F O V L b X Y U L O K P T O Y T L J N K P Q O W L L S K G Y N Q S O R N O X \ J J O M N O R H O P Q N Z T P L O U M N M P P P J M I H E T M M K R Q Z O L K L K I M I O H M H Y M O V T J R P E T X Z R K O L L M Q P D M K O J J Y O O P H F N L P H K L F P K O E L K K I T O P F N R Q Q I L H K X W I K T N U J J M R N S S E Y T Z L F J Q H X R [ O P Q M L S N K T V Q Z L S P G B M T M Q I N M I V U R I U A S B Q L R R Y T L N N N L K V L S M D T N L P L ] L L O O S G Q Y M Q U L N K T Q N Q N N K N J O Q S U L S R R G V F O K T M \ O M N S J L P R P H ^ R K L O M Q N T N S Q O S N N O T O O V O U Z P G H I I S N R P H V M J J Y P S L O Q W U T P W S P ] I D Q O P T R K I O V K O W P G S Q Q U T Q I M T C ] M F Q L R N Q P Y P J Y W L [ S S N O R N G D J O W W O O U F W N M T Q N R Q G X N Q R S L Q O K J S N M P S Q X O M J S O Q P P O K O Y N T O Q H G R Y Q K ^ N N C S P Y M T P Q T H P Z Q K F O R X H Y H O M T F B K H R U O Q Q H P G G Q K N U K L O O O P W S L N P U U E W J P Q K P N R U J U O T P J M M N M Z P K S J N R O P V K X I W N S O R N H X R S U O K D M R M G S O K P B T I P R T N J X R N T O K S T N M I L J T S S S K X F R O K K R R W U C L R M T V L J I W T L Q J I Q Q K \ D E T C I O Q R K M H X Y H U I J K I J L Q I R S K O I T O S P P V L H Q F O K E P I N V V K M L X J M G P F W N M O T V V S M M I K O R N S W R I S P P V N R N K T N K Q O O P L R N T N I N W Q D Q G N N I W Y Q L N Q N P N I C P [ M M N P Q Q O S M P S O L O T N X L F L S N Q J R P Q P T S L Q R Q L P P A G I P Y W L R N J H G G S M J N R L N S T Q T N S K M P J V X J S K X J T E J K K T U O L N P M O O P V J H K U T K L Q O R N I Q Q L O M S L U V N P J L M N U T [ O Q O N M V S I O N O X H T R V A M S U L O U W R R P N R H Q L V I [ Q Q H R S R M J N U S U [ N Q K M M G S Q V P L X R S J O O H K S M P R T I V N G N M O H R S H W R Q G J S Q V I I P K S N P P M J K Q G R N Q H O O N N V I N U N R H T P N V T L L O F N M Q Y H R J H Q U I V O N T L L K V L R Q L K S M X S T P N T Q V M P K N E L P M Q N Q L M T N S O M P R H Q O U Q S L M L T R P L R T O E R Q L P W Y J [ N O O K K O R X D P V N U M X P S S T Z S T R K P W M L P O O Q N N S I W ^ Q J R P J H L P Q S R V L P H Q I K K J W U P N L S F P S U Q T U T K G E N M P T U ` V K K L L N V K T L O J V V O H N M S Q T T R Q P H W K P N I R N K K L H I K P M Q N K Q H J K Q [ L T L T M P K R U K R P P C P G T S X N D O J K N P R D L N K K K J R M Q O M O N K U N I P R C M L M K K P S H K J ] P S R O P M Y P J N U J M T Q M O M N N H N P H T \ N O M U O J I R O S B F U I K U S M P X P K N H U M L O M M R Q P L V U S F M K L P I K K T J K V O W Q M S V R R N P H S P O H U U N J D X L V O O M F N O G F G R M E Q O G M P W L J N V J R O P O M J W Q N X R Y V I U W P M S Q H M P S S O S S T N N R P P U Q N K M P P L O R F M H M S M H M Q P O O O O J O L O P H N R Y K G R O J Z I R O U P U Y Z S M R H F L D L U J F T Q L S Z H U U M Y O Q Z R Z R F P U U T K N L R J P S V P M H O S R L G W I O P N S H U Q L P T K K A G P M N R N K F K L K Q N R Q O M Q K T W T R I P Q O J J X L K H K I Q R R Q N N N P J W K Q T Y E J Q P P M R P K S J V I M Q N O J O M X L N P J O S Y Q Q N Y N D Q S P L U T W Z M V M T L M S H Q Q R N P S L R H N Q T J P R L R N P P P Q O I N M P O M J P T S U I U O J S K P D N S N R K G Q H N M \ Q M G P T V R R N M N I \ S K I P L N D P L P X P I G K H J N X P D L P R L P Q N J N L J X Q Y H O T T S L Q L P L H O Q W L M K I P T R K J M O O F K G K J Q K U H B N S H I M U U R N M S N L M J R K Q I D K Q M S U L L L V M U U I P R M J [ N P N Q R J L K N U K O M K N O O K U K O M N T N Q Z N L R M J U W M O N M N V X K P M N O V E Q N V K K S Q O T S U O I S L D R W M Z P W N M H Q S J W T V L N P G S T O O M S X Y Q L H R Q U U M O M O M S N P N T R O J O G M M S P L Z T O T R N Z R S X F R I S A N X S M X M S K D P M P S J N K [ P H G P V U M S J I G W L S M S D I O M U Q N S T S J U P W W I J O P J N N P S L V O S S P I S M R Z P N J T Z R I P R N L M N Q O I P G N M O F S P G S M D U J I H Q M T R K H K S X H F N I N E M N L X R U M W V N O K P T L J N X J M J P K L Q F P S N R O N P Q P V N Q R S X M L S W N N V I F I V L K _ Z T I M M S I N W V H S K W P Y I L M W I I M J Q S W L N V M O N O W C N U K V E K K I G P X E S H U P Y M L K P Q H P J U M W R J Q M U L T R S F O F N G M S I R M R R N P N Q I N F H P P I T N Q O S G T P X Q M S J R L W J T N E Q X Q M K U L N L J H V L Q P N I S S R W M I W N R N T L W W H V N L T U O P Q N S P D Q Q T O K Q Z T S L Q K V U S R L X S U T T P S P E ] O L N R J L Q M K N L I X R O R L N O R O G H P W K R M M P R I K L K G U P N Q Q M S K Q J R X I P T N M R M W H Q E S U M K M R P Q M V Y K I N Q N P J O U U M X M V O O V L ] N H L K L G O X T U T O M P D Q R J R P N Q N K R N H N Q F P V Q M T W S C Q L V O K N V M L K H P P Q S U K S D X J R I O H F T R K N Z W T Q M I L U Q G M X L N O P K L S L I S R Q Q N N Q E R O H M L I P M Q K U C L K Q Q N I F S N L H K L V Q R J R T O N N P R E J O K P N R L R R F U W Q M J K G M L X P V E K O T T ] H S Q N R V V K N S K L O S P J O R T L T I N N S T O Q X K S Q T Q N L R G L J O M M H M L T K W N V L R G W K M R G N Q T Q J R R S W V R X V F X Q Q J L T K L ^ M J M N P I W P D R U V Q U S P N O W Q I I W D R T D H Q N E M I K G M Q X P M I F J Y O S N W V T I P O H Q U D M Y Q R F O N O S W J G N M Q J P N Q L H K O L L M O P L N N P L C R N O P O Y R X R R J I U O N L M K G U W T S J N M R T W F L G N L I T P N J S K R O P F P P E L U U G O H U P N M P M V I P N K J R P P Q O O R S G N M X R R R M I K T O P R U E S R O J Q M N T R Q W P Q P N J K M N R [ W L P M N P Q O W M K L K O J P L I U U P O Q N W N J J X W P G M N J N P O U Q O U K G \ N N T R K P X G S N K V R Q Q M X P K L I M Z R O J S N L C G Q J N O M O I P C U E R M F K [ S N Y V Q L V N Z O Q O U Q R Q H I W J W P K N O K P Q N S Q M R R M O S P S N F O O Q M N L S V S N R N I N I N G W D T R O U K R O L Q N K V U M N R P Q D K J J M @ F W M Q W T S S W U T W Q U U S N R J M F M Q J P N R V O O H S K B Q T M M L M O U S X N K O O I L O U F I M B N K R F R F Y O O W V R R O M O N Y ` L D G O G K H R V P M P M R K X I X P G N R I Q I U S U I Q I T A [ W U M U V O L I R M S Q L I R L R M O K E R N M M Q M H T T R P J R R Y J N M N J P K K Q S P N O Q Q N Q R F M Q O L O R F L Q A N M I L R D Q P P L P M T D T M N R P C Q Q U N O W O J P V O N O P R V Z T L O R J M O Q N M Q T T M W T X T N G Q O L Q V P Q J N M P I J M P R R N L J G P N K J M V P H Q Q Q L K O T N S V L S N T T K J R O P O Q P T T M K L W K Q S O G L P Q O L J W P T H O Q J P Q M J T Q H R K M N U Q L N P O Y S L H O J R L O Q M S M T R P S H N M H U M T ] Q O S O Q Y T K I T L Z O O T U T P P J Q T N O M P R U E S F X N R J N G E N R R Q ] E M P I S O I M Y Q P G P Q S V R L O R R J O C M J M N P Q U Q D P U S R O F R I T P H > O R Q K R Q V I S O Y U K G T I H I K N T T O L I H P Q Q I Q L G X L J U Q I R L N J R L B J S Q P K I Q N N I b U S R P S F J S N R N O L S P R S A W O J T K T R V K M R L Y Q N O F T Y J Q S H J P R O O O M J V J N J K L Q G C J S T M Q S Q P Q P M N J N S R O G G P M P R Y O L U S K M X S I [ P N J P G J M I M J K T U W R T V U I Q J M S P R T R I M W U N N N F W O S J M U R T R M S J H V K H H O I J I F W P \ I K Q W P H X J E L Q K Q H T C R M Y X N C N K Y O P W Q K S O H K I [ L S R I K W J Q R K O I K V K U O F P F L T K U L T R J U O I T L P Q X A Y J O M I P M L N I O P P N N X L J N O K Q Q M W U W K I O S S M J N S W J U W K O I O M Y P J M S N M H Q Z X G J S E V Q T U T Q W U J K O M U M ] M P E E T G N J U L R T A M L Q O N Q P L M R P M S P J O L M N L V I S N S P M M J R Z P R I N L M O U P S O S W F V Q T P I I H K T R L N N Q K S K P T Q O L R I N Q L J K P L N N T I R I S I P R R R P O I P I L J Q I L P H Q Y V F N H L Q T M H I U W I M L Q I K E E W M K T O R M L C R G Y M S W N S P N W P P S U T I O T L G L J N K R H M O V L S U T I F O L M M Z O S P P N O A P O P U F O Q N Y Q U N S Q N I Q M K S [ O I Q P N H P L L F V T F G P Q T Y O I W J M O Y S O M O S D M O D O R R M P O V I K M N Q M P Q H T N I J B K X N R T M E P \ P E S O Q R J S Q O Q E O Y I J O O T O L Q K G P P K S N M M S Q U T L N I L K S O H L U O Z M R J T Q M H K X V I M D L L V I P L S T R L N I P N R R J Q K L N I K M T L P G S J U N F G H N Q O R ^ J Q L O N Q M I D M O E U K T M ] F O X N Q O S N O O I U E N B N P N O O F K X T P K D E U O X T W M N M W E O I O L O Q Q E O Y Q M M L O I V M R L I Q S H E T W N @ K S M O R S N L Q T K T U L P Q N O S ] N Q M R M M R M X R E G T R Q V R P L L W K Z J P V M G D J R O N S O R K T P N T Z S M Q O D L N K U Y P N U O [ P P E J P U W H O P S Y U P N H Q Q I S N T M S J P O S I P S S T R P N N D N N V C H S M Q P O I U O P N U W G S N W S M J R L O N G V I W S O Q C K T M O Q P M P R N I Q Q R J I T I R J O O W P S M M U V P K K V R R Z I R L L \ O M F M O I E N G R S Q U N Z Q F P E M U L L K ] R P O R L M M I P Q X I X I P N L Q N ] Q ^ M W N R C P P L Q D K H N O R Y N S C R N [ J P R F N I U R M V R K K J N N P P M P P N P S J M J G P G T F T P V S O I P Q K S T Z P O N T L P Y Q P S I R R U J D V O O N F G Q K O Q N H H K S L O Q N O K O T R T P N Q Q J K S N P M I N R Y I P P M N M K N V O I D [ L N O M I S P Q I O J Q [ T U P P Q Q W P N R M Q L J T V Z O O V P K J K Q V J T V K O X V T N E I L O M X Q O N M P V M M O P R V K O W Q S X I Q J E M V T Q J N > S H N J S N N P K L V L Q V J J L S R P V O P J P F L T R S T V D T K [ N M [ T W T R S O Q U R J R N P G D K K N L T S U E M P G K N R Q Q W [ K M N Q T N M O T O P P L O J L X P Y M G S V V M N N N U H N S H W K U S M I K @ P O R K U P P R P O H I S E N N G R U R M T J Q G O S P H L Q S V M N S O G D G O U S Q L M J P Q T Y R N I U Q I W S M M T M Q I \ K O I I M S O M I X J S K L M N L P P K L U R H W P N O N K Q Q O O O F K J O E R R Q N M T N L X W N P N O K K L O O M U N Q U R T L J Q L L R Q S R U J S T K P R R G H T J R N P X M T T M L N P F U C L W V J J T S Q C H W N O M M O K T V N G S V J Y R I P I J G U U S T E Q U Q R P T Q N J I O J P Q L N S T S S G P W P P F I J R P X Q Q W K K R H [ M Q P K S Z I Q L U M M H P I ] P M Q N M H M O J R G H K T K M O K Y O P O L S S G S M L K J M K K I U I N N P T J T Y P O R M M O U H W H P I S P H F V S X N P M S P M M T O U T N N M O L O M O O K T M D O J T U V Q E J H P T F Q S M L R M X Q L O H O J H S L O H M P H N T S T L R R K U E _ H I N O O Z O V H P V E S E Z S P R O I O M S W N B K V N V K L J P U U K Y H N M E V G Q J M Z I U I S J S W S E M L V P S K T L N N R J Q Q U K Y K R V B L K R P R K ` S M O V H K J O S R O N J R P K J G P G K N T R D O R Q Q Q L C E G E O N J R ] V U L I K _ M X Q R Z F T J [ Q N I P Q I V W O R T N L K M U N T J T L V M G N K F Q V L U S K P K R R F [ O S S G T R G P P N H I P N H P R Q K R Q O M O T O P K M K Q O T \ Q P P G O R N T P M Q L K K T T K T T K W P K J N H H I P O T J S I I P N O Q L O T Z J Q K R V M N L J H R O J M O P L M N H O F Y T T J G U P M E U J N R L U I L N M N X Y T Q P L P N V [ J L L L O O W O N H M J N U M N K G J U M K R K E Q P R K X R R S S N O X K J Q S H L P G Q P O N N U W R T N O R P S W U T I N S P I R Q J O H L P O R N I F L \ Q P R G R L J M P J M N O S P O V W H U M O M M L P V J S V V N R H N Z S K M Y Y E O K M M L P M D O Q M E I B O P D K U F J C M Q G L I M Q R S U Q S Y L M T N I Q I H L M X J J I K U N Q M F N U M U N J U Z U I K W J O U G H R U S U S j ^ [ R R T K S A T J N M K L M P M N R K R P Q L Q K O U J N \ @ V Y W J S K K J L T K V O X O Q J O V [ E O J F H G E H S M S D O N M I M O M K M N Q R N K A N L L Y O C R O T M K K K L K V U V M R I O P Q L O Y P X X O N Q P L O J Q L W S G T a L O K S X Q K R P S K J O K N R O [ K R I O G W Q V W N O E J I G S T ~! !`!" ~ ^ U O P P P G O P X L K T O H P Q N V N I J W L S S P X R S N m b E N K K L L O J L P H I R Q N X M H D I M N U [ E V P U M K I H P P L P N V T J V I H T Q D U M I R H R N H J L S X N Q J R H U R Q K X X O F P Q I P Q I N H P J P N O O J O U Q O R N I N P D J G R E J G V N V Q N O O T M W H L M R F I N L G ~" %~( %~"  ~ M S O Q M R T R J R N [ R J M S M O M N G P L L Q Q L \ ~! !~!  ~ \ H M S Q M P M Z N Y H L K T M R L L J Q T M P M Q R I P R H R P N S M N N H J L K T L L Q Q F S R R K M N P H O J G K N H D C T J J K N M P O S R P G E N R L Q Q O G N W D N X H I V N J J W M M P L J U J I S T T L I S Q R O M N S D P V ]! %~1~9[1~%~!  ` Q J O O H V L S J I P P W J P Q K Q _ O R N F K N W ~" & (:& "" ~ P K N U S L L M T T R U N B M Q Q M R T K K U R P O T P I R Q S Q K R U O K M R O R P Q M G M U W L P L T U J R M S Q O T P U V Z U P P O O Q P W O M P M O L O N K T M C T H O U M O N Y K J O H R E O I M K K W K N N H L H W I N W W I E c!m(A: E 9~( !j c U P J Q V Q K H C O M T O L N M Z Q H O O P T I V e! %~2/:~2 %~!  T U P P Q O N O R Q K N [ W T R E W Q O L F P I M N R Q _ U V R K \ O H R L N S E O R S W P R P R R S O K K X O J L M U Q M y! !5!  ~ W H [ Q M G J Q R O S T I R S M H K E M M O N G a O M P M N V R T K U O H P M R S O M H S K J O I T O a! & 129~1~%~!! X M K Z J J Q S O O X R S D O Q O N K M N Q O L L N c!n(]: F}: (~!~ d X Q W M T R _ R M P W S Q R O W W U Q N R L N G Z j ~!  ~ o M U P R Q L S Q U P U R L F L F L Q N L M G K F S L R Q V U ~!~$~&~$~!~ | X O Q E L I N Q Y M R L U V T I F I I L V N L M X N T K K U L Y G Q S J Q O N O Q K Q R J J K R J R L ~" %~( %~"  ~ U I L R J M L M P Q R O T P S G M P D Q S O S O P O a! & 2 :D1h%~!  P V U Q U N L R N I M C H H P P K E U M L K L K M v!c#~%H#~!E v Y P T I R R H L T R L I Q K K N P P V Z U X P S O T N G b! $~. 5 . $~!  [ G J T T Q I J F S H L K G S W G U M Q I R R P F K N I U Q U O R M G H R Q G M Y V W I G R O P X N U M ~! !k!, ~ X J N N N L W P R I G G N I T R T P C N Q I U M G J W R z" & (~& "  ~ P N T T J J R O I V S L V M H Q K P N U L L G L X! $ +{0 + #~ ~ [ R S X U P V K V L H M T M J O L R L N H P T T F N P O [!=&~4~=~5 &~!& W W J O O J J N R S Q F M T M O Q N I T Q M O Q L I R O L O J S U H X M M L Q J J J P P R W G L O T H V P P _ Y \ R L T O F O P M Z U H G T M O R G Q \ L S N N H Z O L M Q ~! !~!0 ~ [ H N J G J T N Q H R K M \ X M R U R L P U U L L _! %$0R8 0~%2!  Z N P P R N M _ S G K N M H Y O S R D T G I M T S Q V N T! $~.#4~.7$~!  ] M O S M U N T P J N O [ R J V V K P N L N N ] H R P R K R L L B S P Q P X O R M P L R [ B K I P R J K F ] S N K H Q J R U O I U T L P S N Q U V K [ P G O W T L V J P K L X \ i T W O L M R S N O T G Q N N Q O J H Q N O N D D P I N Z! $ + 0j+%#}!  W R U O P T J V H L H I U T R J I J N L P W P O L R L F X ~!~$~&u$~!~ y S J L Q M P V [ I U O Q L O W N P P Q N R S P R P P L V L O J M I M F L L X L W X K K W L Z L S K R S F X Q F P F R R K I L L T T W H J M O U L N F R S N V F R O X T S P T O [ R O L L P S S X I O S Q X J O Q B L F V O N L I R X W Z Y {!V$ %n#~!o s L P L W [ C M P S Q O R W S J P P V O Q M H I S O R U R L Y ~! !&!  ~ Z U O T G Q K O I Q K J N M U O Q O S H Q Q N R K R X P X F B S J P N Y M K L H L O O J I W N K S S K E Q P L O N R J P R N [ K R S U N W N E J K U E R M L Q H E T L I K K X L @ O S Q N O N H S U P S Q G I R U B S P M Q Q N P E M P M V Y |! !  ~ u R O O R S J S T H M V O G R O U R J I G N Y N T Q L O E V L I ^ W _ Z X N K N U R W M M S H T O I Q T R R N O P Q W U L K H L H J K O L G Q S K Q S T P P S K R M T N I R J T S O S O R U I M M Q T J G R I N M Q N I R J S L N [ N L T O R P L I X M N M K P E \ L O M W Q K O M L P Q J P O P ] T L O M K P M T P Q T a [ V Y L M H S Q N N O P O V M D Q I K R K D D L O L K H I P Q Z R J R Q L S K S Q P Q S N M I Q O O J J N M R W K L K M G N V L X H P B O J O P O M O F V Q V P P O L T [ R P U J O P M O Q P M A L H U N M O I M K X O O R U R H N S J W M N T O R T X R K Y Q X Z X P V [ M O Z K M O O \ T S U K O N Q N T K Q N H R S P Q M P O X L M O O O P F R K N R M N D S Q Q O V S J < K N J H W F Q W P U U O Z R P T J R S O Q P H G I O S P K R N J M I I V H H L ] M [ L H I H Q W V P P W G O T M M M X Z S P R L X S P V M T N P P J T S M J K L J S S M R M R Q V V J Q M J T S P N K J N R G S Q W G M O J M Q O K N R N Q G O V S S P T N N L P R W O S S O O P L P P Q N L Q V M Q O G P M M Q T T P O U U V J O Q L T N E O Q K R O P O N P O F U L Q N Q Z N U T O H S P J L K Q O K P O P M K [ J X P G P K H I X Q K R N S K U J Q N V J S J \ Q U U S W L L K P W N O U I P P S K L P M J K S Q X J P W S L K U H R N F W K H M M N M J U S Y M R J S A F S W Y Q P U V S O S P P O S N P V M O W F N Q S X K K M O R H S I I a J M V J U T R O Y H O V O L T U I P N V Q Y R S N N R K P P L O Q O H [ J R I Q N T J P X L I V V E T L X N J O D M Y M Q U P O L H G U O M K P K W Z F Q G D G K Q L R O S X V J J M X S Q L K W I J N J L U M K K K O V Y H N W P L O S I Q N K Q Z M R Q P K I M L O L P N N M I Q O K O M Q N R Z Q L U P M S N K M E W W R S M M H O E S [ J N M M Q F K P I P [ P U P I X M S U E Y K M Q T K N J Q O U M J F F T Q M F O U F U N Q H K L P Q W P J L V O S M V O V O K I G N E H M N P Z J M O L M N I T M R I K N T O Q H Q K N Y T J K S L E R C M Q L P U G S N W M O V G L U O G D F L T R E K F I L O O E S P L O G H L M J L V N T R Q U P I F B O R V R I X N Q M O M N S L I R U M R K R P K P N H O M U H V Q T F I R K N B T P O U O F M J L I K W J Z Q N M T S R H R N C U L I [ O L X X L T M H V K G T Q G L R R U D W H X P V O M L R N K O Y K F N Q K O J R L G S M O T R R R N R S L N Q O W G T M U U K T S U S O N R O M O M L ? I Q S O R O U S T M N R R I R W [ L H L L Q O O T V N U J K Q L M L C M L S Q M I M B P I R R L R O M W R P S L N L S U S M G N T Q J T Q R U G K Z S K O M O G V R P U K W K N Q O N L Q Q K R N U X O P M L N Q K S W V P P S J R R S O T K N O O L S M B P P M M O J V U Q O N G U I M S V U W U U H N R J O [ K T K Q G Q O L J M N P K N I J I T P N J R K S P P Q C T S Q O O Q J G O S X P M M P S J P I I X K R I I J O M O N U N V I M T M J E N J J R O G N P M M ? R V R L Q A O L E Q R S T N Q T R K T O Q S ^ Q L R P P O E I K N O K U S K J M M N T J U P V L K J O ^ P N N D K O H Q K P Z Y K L N P Q P I L M M I S K O O M I U P Q V M Q R U S I D Z W Q U K U L P M M V J R V S R L I M T P J G Q T Q M M M U N L ] N M P U S ] N P U T J S O O X O Q M K U N L I O K N W Q K L F R Q O I X M M K N M O K T X P N L P S L L L S T J P V O K G T I J N L M F J H N A F V P P N R [ U N O L P O L Q S \ S H V K P T Q L M S K H S Q S P I Q J N Y Y N T N S L N T Q K I J W F J L F K U F K N F L G L P S V S S P G L P K S R K P R Q N N C K Q L S O M S N Q X Q O M N U K N R S S U P T T J R S K M V N S O V H O I I H L W J S K J M L S O K W D M L J T O L N P H Q P S Q P J H N K U M O ? Q U T X H M U W U N N Q H R P T N W G L N Q P T P R P S T V H S N S H Q S Q O J P N O M L K Y X M Q U E T M K R M N P K R I S [ O K Q P L M M K R O J F U W G F O E V O K F N J I M K S D G M R M O X O W S U K L S I R O S T O Y Q P Q [ J P O T I R U S S J J R S Q L R R S P S U V M R K S L O V U N Q P H S I K R I U H O P W U J F I R N N S O J N Y N L O M R X P T H L F B P O Y N U V U M R U S N B W S T U S O F J S M U O I Y U N M K X K N O G N S I Q S R O S M I T R O C N R P R N Q O S U J R O T N P L N P I N K Q P Q M J V N I N S O J Q N G T W O I Q F N D M L M R L R G U Q F V L M P W L L H I G E I G L N S M F I R L Y J J R W W V V O X Z I T N M N O O S M P O R V S P I U K P Q I I K I L L O M R G Q S Q U O M J U F N I I N Q K C K S X K M R Z Q J O L P N Q H K Q D Q M L V O O K L K M G U F R L I M R J J G W K J R K K J O O S O E K \ U Q E N N O K Y U N U J N V S T N M M O K S O F J V I C H T L L J R T D M R M H P I V M G Q S O J P K M U K M P N K Z Q M Q M T N N P T F E R P J I R ? N O T I O O N P Q O N Q I G T O R O L J J I J M N M P M L N _ W W M K R L L S R M V T P P K Q O T I N O R K N V U I P \ K M O M I L Z X R P N S J U P N Q U Q J Q Q Q F X N O J O P S Q K L L P L J T G G O O R H [ O P Q I R N Q N U U Q T T S R Q J L O ? I Q L S R O L F J R P H T M M W U O S L K K N J S B P D U N N U Z H M X L P D F O T Q V N O Q Q Y L L N N O L G K G D M N M T Z T ] N O W L P N D O M M R R M M U L S N O H K Q T Y G N Q P P K R U S F U M F X N L J T H K R L P T V K P P R R N D N S T L A S R T O I H U W M P J P T R Q P Q L N K I L K S Q F L L Q R P O O H M M R G O U Q N N S B L S T B N Q Q H O J N T N P T L T R R R R K Q N R J Q Q P Y T X N Q Y S T O M N P W Y R I R J Q P G U M W N P K I O K U H O O S K Q M P S O N G D O I O = H G U Q M N Q N I L M Q M I M P U N V W M [ U J P R M V J N O L L N U I T V W F N N N V M N H T M G P E L Q N F G S N Q O V R I T W O I I Q Q J R N L T U X Q I K W P Y M M L Q U L H O H P J K T N W R M Y I Q N Q G L P E R W R L N W L L Q S U Q Q Q S J Q L I Q R N U P I I N R I S H U J K F P N D G V L I R U R N Q K O O O M N O V W L O N N M V N L R N [ O S I F T S O V P L K X V G S T K L X L R J K V I M S Q M Q H R T ] V L R Z O P I O G K N N U K W N K P O M S O M N Q N L N O O X S G I Q W L L Q K T S M H P H Q L P Z W L K K T M J K V N P S M H M T N U J W E M \ I L L G O K S L Q V W P O K J G S O K R U L S S N O O N J M Y F F O _ R U X R U U S N T P V I P L N G N O R S M H V M X O T T G T K I T J U M L P R M L R L Q W Q P S N P