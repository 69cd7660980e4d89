SIMPLE  =                    T                                                  BITPIX  =                   16                                                  NAXIS   =                    2                                                  NAXIS1  =                   96                                                  NAXIS2  =                   72                                                  EXPTIME =                   60                                                  DATE-OBS= '2027-01-06T21:06:30'                                                 FILTER  =                 'Ha'                                                  END                                                                                                                                                                                                                                                                                                                                                                                                                                                                                                                                                                                                                                                                                                                                                                                                                                                                                                                                                                                                                                                                                                                                                                                                                                                                                                                                                                                                                                                                                                                                                                                                                                                                                                                                                                                                                                                                                                                                                                                                                                                                                                                                                                                                                                                                                                                              I N Q P L J P S R S N G S W K T T A I O T V U R M F T P K Z N W N L J V R O M J H S S U ^ F V R Y M M N T R M P S L P Q O T H Q R E M L O X N T N N T B S T G U Q Y N O T U O O G J O M L L M P O O H M I R O N K L Q N P Y N S N N M M F J R O N J P J Q T J P M O Q M Q L K W G O N F P L N M J M N U J P Q M N R F E O Q X N O O P O G O H N K M U X L J S M F P T Y L M L K K M N E N I P Q Q U O N R S J P U G S G Q T S N M S T I S G S R L R P E S J G I T P Q W L R U N O M K P X L O V T S I V Z X N T K O G G N I S H L N L Q T K P U M T T P R X J S E V K K N T P L Q H P R O L G G N T O R I J K P J R D I O L D J U R I U Q L O S K R T J U P K Q R H S O K W M O P M I O Q O I I Q N S H P M J I M I Q O S P O K W B N K I M Q T G N X O P X M S P N T [ O M L Q N P J Y M H G Q N C L G N Q J Q M P L Q O T Q N O Q O O P V K P M L G M N R S N D G P O L Q S W U Q T Q R X L Q O V N R N O H R P Q W F I N R N P N O ^ T K V K U Q V N O S R P X G K N Y Y P X K Q I S G S L L M I K R P P O K W Q J R Q J N Q U H P S U N O S O R N U H H S S T P S P P O R Q J X Y N N U D R V S N Q H L G N E T S ] X S R K N M O V N U K V L L J U U L C T I Z P Q K M N L Q W V S U G G L T V R G N S N L Q R R N N S K Q Y N Q L V J L M J O N N U E P R C K N F K J O Q F M O T S = R R I H Q R U H J Z T M J O M P L N K L Q N S I T T O N Q S U S L G M U M G H N W [ K O S D U P J H T S M Y L V S M ` Z N L P O L N T P V O R J R P O R K S N M N Q L Q I L P K I L T K P G O R L J G < R W I T N O Q L I K N N O F K M N N P M H Q M T N I L O N N M H [ T E S M L R M T R S J T U O F O J Q L I O Q T E M R O V M O Q V S O B M V M U J O I J V H M P M H O F W P G L D P J M P Q J T Q K K H N W P S M T H L V K M R H P T G ] I N K Q H S P H J R T M M F F O U H S G L P K O K P T O Y T L J N K P Q O W L L S K G Y N Q S O R N O X \ J J O M N O R H O P Q N Z T P L O U M N M P P P J M I H E T M M K R Q Z O L K L K I M I O H M H Y M O V T J R P E T X Z R K O L L M Q P D M K O J J Y O O P H F O N S J L L F P K O E L K K I T O P F N R Q Q I L H K X W I K T N U J J M R N S S E Y T Z K E J Q H X R [ O P Q M L S N K T V Q Z L S P G B M T M Q I N M I V U R I U A S B Q L R R Y T L N N O V p ~ q ^ N D T N L P L ] L L O O S G Q Y M Q U L N K T Q N Q N N K N J O Q S U L S R R G V F O K T M \ O M N S J L P R P H ^ R K L O M Q N T N S Q O S N N O T O O V O U Z P G H I I S N R P Q ~!~"~!~ ~ Z T L O Q W U T P W S P ] I D Q O P T R K I O V K O W P G S Q Q U T Q I M T C ] M F Q L R N Q P Y P J Y W L [ S S N O R N G D J O W W O O U F W N M T Q N R Q G X N Q R S L Q O K L }!~& )=& "  ~ Q M J S O Q P P O K O Y N T O Q H G R Y Q K ^ N N C S P Y M T P Q T H P Z Q K F O R X H Y H O M T F B K H R U O Q Q H P G G Q K N U K L O O O P W S L N P U U E W J P Q K P N R X ~"~)7.~)="~ ~ P N M Z P K S J N R O P V K X I W N S O R N H X R S U O L D M R M G S O K P B T I P R T N J X R N T O K S T N M I L J T S S S K X F R O K K R R W U C L R M T V L J I W T L Q J J z" & )~%~!~ ~ E I O Q R K M H X Y H U I J K I J L Q I R S K O I T P U S R W L H Q F O K E P I N V V K M L X J M G P F W N M O T V V S M M I K O R N S W R I S P P V N R N K T N K Q O O P L R N ` ~!~"~"  ~ L R G N N I W Y Q L N Q N P N I C P [ M M N P Q Q O U Y ~ ~ ~ W P T N X L F L S N Q J R P Q P T S L Q R Q L P P A G I P Y W L R N J H G G S M J N R L N S T Q T N S K M P J V X J S L e o ~ g T L K T U O L N P M O O P V J H K U T K L Q O R N I R ] ~" # "% ~ b W N P J L M N U T [ O Q O N M V S I O N O X H T R V A M S U L O U W R R P N R H Q L V I [ Q Q H R S R M J N U S U [ O S M O M G S Q V P L X R S J O O H K S M P R T I V N G N M Q s"$'C*~'g"" ~ H J S Q V I I P K S N P P M J K Q G R N Q H O O N N V I N U N R H T P N V T L L O F N M Q Y H R J H Q U I V O N T L L K V L R Q L K S M X S T P N T Q V M P K N E L P M Q N Q L P ~# ++1 + #  ~ K Q O U Q S L M L T R P L R T O E R Q L P W Y J [ N O O K K O R X D P V N U M X P S S T Z S T R K P W M L P O O Q N N S I W ^ Q J R P J H L P Q S R V L P H Q I K K J W U P N L U p" 'D+='0", ~ V K G E N M P T U ` V K K L L N V K T L O J V V O H N M S Q T T R Q P H W K P N I R N K K L H I K P M Q N K Q H J K Q [ L T L T M P K R U K R P P C P G T S X N D O J K N P R D M Z ~" # "  ~ Y Q O M O N K U N I P R C M L M K K P S H K J ] P S R O P M Y P J N U J M T Q M O M N N H N P H T \ N O M U O J I R O S B F U I K U S M P X P K N H U M L O M M R Q P L V U S F M K M ] t ~ x a K K V O W Q M S V R R N P H S P O H U U N J D X L V O O M F N O G F G R M E Q O G M P W L J N V J R O P O M J W Q N X R Y V I U W P M S Q H M P S S O S S T N N R P P U Q N K M P P L O T I O I M S M H M Q P O O O O J O L O P H N R Y K G R O J Z I R O U P U Y Z S M R H F L D L U J F T Q L S Z H U U M Y O Q Z R Z R F P U U T K N L R J P S V P M H O S R L G W I O P N S H U Q L P T K K A G P M N R N K F K L K Q N R Q O M Q K T W T R I P Q O J J X L K H K I Q R R Q N N N P J W K Q T Y E J Q P P M R P K S J V I M Q N O J O M X L N P J O S Y Q Q N Y N D Q S P L U T W Z M V M T L M S H Q Q R N P S L R H N Q T J P R L R N P P P Q O I N M P O M J P T S U I U O J S K P D N S N R K G Q H N M \ Q M G P T V R R N M N I \ S K I P L N D P L P X P I G K H J N X P D L P R L P Q N J N L J X Q Y H O T T S L Q L P L H O Q W L M K I P T R K J M O O F K G K J Q K U H B N S H I M U U R N M S N L M J R K Q I D K Q M S U L L L V M U U I P R M J [ N P N Q R J L K N U K O M K N O O K U K O M N T N Q Z N L R M J U W M O N M N V X K P M N O V E Q N V K K S Q O T S U O I S L D R W M Z P W N M H Q S J W T V L N P G S T O O M S X Y Q L H R Q U U M O M O M S N P N T R O J O G M M S P L Z T O T R N Z R S X F R I S A N X S M X M S K D P M P S J N K [ P H G P V U M S J I G W L S M S D I O M U Q N S T S J U P W W I J O P J N N P S L V O S S P I S M R Z P N J T Z R I P R N L M N Q O I P G N M O F S P G S M D U J I H Q M T R K H K S X H F N I N E M N L X R U M W V N O K P T L J N X J M J P K L Q F P S N R O N P Q P V N Q R S X M L S W N N V I F I V L K _ Z T I M M S I N W V H S K W P Y I L M W I I M J Q S W L N V M O N O W C N U K V E K K I G P X E S H U P Y M L K P Q H P J U M W R J Q M U L T R S F O F N G M S I R M R R N P N Q I N F H P P I T N Q O S G T P X Q M S J R L W J T N E Q X Q M K U L N L J H V L Q P N I S S R W M I W N R N T L W W H V N L T U O P Q N S P D Q Q T O K Q Z T S L Q K V U S R L X S U T T P S P E ] O L N R J L Q M K N L I X R O R L N O R O G H P W K R M M P R I K L K G U P N Q Q M S K Q J R X I P T N M R M W H Q E S U M K M R P Q M V Y K I N Q N P J O U U M X M V O O V L ] N H L K L G O X T U T O M P D Q R J R P N Q N K R N H N Q F P V Q M T W S C Q L V O K N V M L K H P P Q S U K S D X J R I O H F T R K N Z W T Q M I L U Q G M X L N O P K L S L I S R Q Q N N Q E R O H M L I P M Q K U C L K Q Q N I F S N L H K L V Q R J R T O N N P R E J O K P N R L R R F U W Q M J K G M L X P V E K O T T ] H S Q N R V V K N S K L O S P J O R T L T I N N S T O Q X K S Q T Q N L R G L J O M M H M L T K W N V L R G W K M R G N Q T Q J R R S W V R X V F X Q Q J L T K L ^ M J M N P I W P D R U V Q U S P N O W Q I I W D R T D H Q N E M I K G M Q X P M I F J Y O S N W V T I P O H Q U D M Y Q R F O N O S W J G N M Q J P N Q L H K O L L M O P L N N P L C R N O P O Y R X R R J I U O N L M K G U W T S J N M R T W F L G N L I T P N J S K R O P F P P E L U U G O H U P N M P M V I P N K J R P P Q O O R S G N M X R R R M I K T O P R U E S R O J Q M N T R Q W P Q P N J K M N R [ W L P M N P Q O W M K L K O J P L I U U P O Q N W N J J X W P G M N J N P O U Q O U K G \ N N T R K P X G S N K V R Q Q M X P K L I M Z R O J S N L C G Q J N O M O I P C U E R M F K [ S N Y V Q L V N Z O Q O U Q R Q H I W J W P K N O K P Q N S Q M R R M O S P S N F O O Q M N L S V S N R N I N I N G W D T R O U K R O L Q N K V U M N R P Q D K J J M @ F W M Q W T S S W U T W Q U U S N R J M F M Q J P N R V O O H S K B Q T M M L M O U S X N K O O I L O U F I M B N K R F R F Y O O W V R R O O Q P Y ` L D G O G K H R V P M P M R K X I X P G N R I Q I U S U I Q I T A [ W U M U V O L I R M S Q L I R L R M O K E R N M M Q M H T T R P J R R Y J N M N J P K K Q S P N O Q Q N Q R F N \ z ~ { ^ G L Q A N M I L R D Q P P L P M T D T M N R P C Q Q U N O W O J P V O N O P R V Z T L O R J M O Q N M Q T U O Y V Y T N G Q O L Q V P Q J N M P I J M P R R N L J G P N K J M V P H ] ~" "~"  ~ ` N S V L S N T T K J R O P O Q P T T M K L W K Q S O G L P Q O L J W P T H O Q J P Q M J T Q H R K M N V Z n ~ t X Z S L H O J R L O Q M S M T R P S H N M H U M T ] Q O S O Q Y V s" &~* ' "  { V U T P P J Q T N O M P R U E S F X N R J N G E N R R Q ] E M P I S O I M Y Q P G P Q S V R L O R R K Y ~!~"M!~ ~ Y Q U Q D P U S R O F R I T P H > O R Q K R Q V I S O Y U K G W ~"~* /u* #  ~ R L I H P Q Q I Q L G X L J U Q I R L N J R L B J S Q P K I Q N N I b U S R P S F J S N R N O L S P S y!p%~(O%I!~ l U R V K M R L Y Q N O F T Y J Q S H J P R O O O M J V J N J L u" &T)~&l"  ~ O Q S Q P Q P M N J N S R O G G P M P R Y O L U S K M X S I [ P N J P G J M I M J K T U W R T V U I S ~"[({- (r"z ~ K M W U N N N F W O S J M U R T R M S J H V K H H O I J I F W [! " "~"  ~ [ I X J E L Q K Q H T C R M Y X N C N K Y O P W Q K S O H K I [ L S R I K W J Q R K O I K V K U O F P G n!~%S(~%[!~ x L V O I T L P Q X A Y J O M I P M L N I O P P N N X L J N O K R ] x ~ ~ d L I O S S M J N S W J U W K O I O M Y P J M S N M H Q Z X G J S E V Q T U T Q W U J K O M U M ] M P E E ^ ~!~"N!~ ~ \ T A M L Q O N Q P L M R P M S P J O L M N L V I S N S P M M J R Z R U J N L M O U P S O S W F V Q T P I I H K T R L N N Q K S K P T Q O L R I N Q L J K P L N N T I R I S I P R R S Y r } t Q M J Q I L P H Q Y V F N H L Q T M H I U W I M L Q I K E E W M K T O R M L C R G Y M S W N S P N W P P S U T I O T L G L J N K R H M O V L S U T I F O L M M Z O S P P N O A P O P U F O S P [ Q U N S Q N I Q M K S [ O I Q P N H P L L F V T F G P Q T Y O I W J M O Y S O M O S D M O D O R R M P O V I K M N Q M P Q H T N I J B K X N R T M E P \ P E S O Q R J S Q O Q E O Y I J O O T O L Q K G P P K S N M M S Q U T L N I L K S O H L U O Z M R J T Q M H K X V I M D L L V I P L S T R L N I P N R R J Q K L N I K M T L P G S J U N F G H N Q O R ^ J Q L O N Q M I D M O E U K T M ] F O X N Q O S N O O I U E N B N P N O O F K X T P K D E U O X T W M N M W E O I O L O Q Q E O Y Q M M L O I V M R L I Q S H E T W N @ K S M O R S N L Q T K T U L P Q N O S ] N Q M R M M R M X R E G T R Q V R P L L W K Z J P V M G D J R O N S O R K T P N T Z S M Q O D L N K U Y P N U O [ P P E J P U W H O P S Y U P N H Q Q I S N T M S J P O S I P S S T R P N N D N N V C H S M Q P O I U O P N U W G S N W S M J R L O N G V I W S O Q C K T M O Q P M P R N I Q Q R J I T I R J O O W P S M M U V P K K V R R Z I R L L \ O M F M O I E N G R S Q U N Z Q F P E M U L L K ] R P O R L M M I P Q X I X I P N L Q N ] Q ^ M W N R C P P L Q D K H N O R Y N S C R N [ J P R F N I U R M V R K K J N N P P M P P N P S J M J G P G T F T P V S O I P Q K S T Z P O N T L P Y Q P S I R R U J D V O O N F G Q K O Q N H H K S L O Q N O K O T R T P N Q Q J K S N P M I N R Y I P P M N M K N V O I D [ L N O M I S P Q I O J Q [ T U P P Q Q W P N R M Q L J T V Z O O V P K J K Q V J T V K O X V T N E I L O M X Q O N M P V M M O P R V K O W Q S X I Q J E M V T Q J N > S H N J S N N P K L V L Q V J J L S R P V O P J P F L T R S T V D T K [ N M [ T W T R S O Q U R J R N P G D K K N L T S U E M P G K N R Q Q W [ K M N Q T N M O T O P P L O J L X P Y M G S V V M N N N U H N S H W K U S M I K @ P O R K U P P R P O H I S E N N G R U R M T J Q G O S P H L Q S V M N S O G D G O U S Q L M J P Q T Y R N I U Q I W S M M T M Q I \ K O I I M S O M I X J S K L M N L P P K L U R H W P N O N K Q Q O O O F K J O E R R Q N M T N L X W N P N O K K L O O M U N Q U R T L J Q L L R Q S R U J S T K P R R G H T J R N P X M T T M L N P F U C L W V J J T S Q C H W N O M M O K T V N G S V J Y R I P I J G U U S T E Q U Q R P T Q N J I O J P Q L N S T S S G P W P P F I J R P X Q Q W K K R H [ M Q P K S Z I Q L U M M H P I ] P M Q N M H M O J R G H K T K M O K Y O P O L S S G S M L K J M K K I U I N N P T J T Y P O R M M O U H W H P I S P H F V S X N P M S P M M T O U T N N M O L O M O O K T M D O J T U V Q E J H P T F Q S M L R M X Q L O H O J H S L O H M P H N T S T L R R K U E _ H I N O O Z O V H P V E S E Z S P R O I O M S W N B K V N V K L J P U U K Y H N M E V G Q J M Z I U I S J S W S E M L V P S K T L N N R J Q Q U K Y K R V B L K R P R K ` S M O V H K J O S R O N J R P K J G P G K N T R D O R Q Q Q L C E G E O N J R ] V U L I K _ M X Q R Z F T J [ Q N I P Q I V W O R T N L K M U N T J T L V M G N K F Q V L U S K P K R R F [ O S S G T R G P P N H I P N H P R Q K R Q O M O T O P K M K Q O T \ Q P P G O R N T P M Q L K K T T K T T K W P K J N H H I P O T J S I I P N O Q L O T Z J Q K R V M N L J H R O J M O P L M N H O F Y T T J G U P M E U J N R L U I L N M N X Y T Q P L P N V [ J L L L O O W O N H M J N U M N K G J U M K R K E Q P R K X R R S S N O X K J Q S H L P G Q P O N N U W R T N O R P S W U T I N S P I R Q J O H L P O R N I F L \ Q P R G R L J M P J M N O S P O V W H U M O M M L P V J S V V N R H N Z S K M Y Y E O K M M L P M D O Q M E I B O P D K U F J C M Q G L I M Q R S U Q S Y L M T N I Q I H L M X J J I K U N Q M F N U M U N J U Z U I K W J O U G H R U S U N Z L N N R T K S A T J N M K L M P M N R K R P Q L Q K O U J N \ ? V Y W J S K K J L T K V O X O Q J O V [ E O J F H G E H S M S D O N M I M O M K M N Q R N K A N L L Y O C R O T M K K K L K V U V M R I O P Q L O Y P X X O N Q P L O J Q L W S G T a L O K S X Q K R P S K J O K N R O [ K R I O G W Q V W N O E J I G R K \ I I S R T U O P P P G O P X L K T O H P Q N V N I J W L S S P X Q O D W T B N K K L L O J L P H I R Q N X M H D I M N U [ E V P U M K I H P P L P N V T J V I H T Q D U M I R H R N H J L S X N Q J R H U R Q K X X O F P Q I P Q I N H P J P N O O J O U Q O R N I N P D J G R E J G V N V Q N O O T M W H L M R F I N L D G Q N E O E Q J S O Q M R T R J R N [ R J M S M O M N G P L L Q Q L R Z M Q N L R G M S