SIMPLE  =                    T                                                  BITPIX  =                   16                                                  NAXIS   =                    2                                                  NAXIS1  =                  160                                                  NAXIS2  =                  128                                                  EXPTIME =                   60                                                  DATE-OBS= '2027-01-06T21:00:00'                                                 END                                                                                                                                                                                                                                                                                                                                                                                                                                                                                                                                                                                                                                                                                                                                                                                                                                                                                                                                                                                                                                                                                                                                                                                                                                                                                                                                                                                                                                                                                                                                                                                                                                                                                                                                                                                                                                                                                                                                                                                                                                                                                                                                                                                                                                                                                                                                                                                                              H K P P H X K R N N T Q M N I Y D X O L Q F M K P N Q S K U T L J K M P T Q M E T Q K Z N P R V L L Q V S N O S U Q P S L L N E J S Y O D P O K P J H O S W O R O R N J Q R R O N U L M Q N K I M R O X L Q T R S V G N R P V S M I I P Q S H N M J K T K S E L Q N L R S M Y M O H M \ L K O O Q V I T E O S R J Q L T X V K Q U L P L E J Q U Q P P L S P U S R P Q L K P K T T R K O O I G N J Q P T R E S F M Y R I N M S F P V V S J O N P R O M Q K U S U O X N Q D O M O P R Q H T H P K K L I P L O U Q S M V T M S M I R K O J T W U Q F K R S U S L > U P K R J J U R Q Q L V G [ N P T O Y N L K S E L Q M R M T S N V N Q S J U Y V S G B H O P Q Q R F E N N L U X T O R T R G I P S H J G N Q L J N S R G P J O J L Q R W F F O V L L P N R M J L L L Q W K N Q D S K N O T J U D Y I Q O K P R V Q P O S G P K M W P K P S N J [ Q F T P M T X Q Q F K N P G O R I L O T H G J N P O L V O G N [ R L T R L T J E N S Q I X S R Z O H K M H J X K J T K L M Q P Q N J S S R L G E T N K O E T R Y S N O V N N L P G S K Y H V N L N Q I V I O E P P R L N P K M R O K A H P O J N N S H U Q O X W V K O Q N S Z L N R T M M X N L K R L J Q V K P I L N G N J L M N P M M J I V O Q P Q M Y R Q L @ P B L F O V W K P U K L N V M P K O O O V R O L K I G W E O M P M P R W F F P H L T M H K N O O N ] M K K W N U S O N Z L H H G O L V L P H M N K Q K M R U F K W I I V J Q M D V O P V P M S O O S W S N M ? G S M P P M J Z L H N V Z Q H W V G W N M N Q N Q O R P P R K M H N I Q O U O T M J M P R H R J N O M Q J Q M O T O P K K W T N W J S Q K N U N Q J U Q S T M I G N X H I N W N Q Q S S S N V K S M K P T V I W O Q Q M P R U P H I O W M F R U I L R T R Q G O O ] U O M P R P J R R R N P K M Q Q B O P Q B I N Q I M N N K U U L R P K O Q Q E R N T J N K U L M Q T I J P G T J P J V R R I J J ^ I P M P X L X X O L J V S M V N T O S Q S O Q M N I P M G D N N N J P M T O Z P K X O E O F V H P L T Q H [ G L K N O Q Y R P L M I P P O X R R N G O U M R K O K V O L R L J S O W T K L M M T T Q O W P M Y Q I I Q S O N F N N T Y M M L P Q U Y T K L R M O G V U T P V O R M Q P R P Q F O K V G L E F V L N M H H J S T P S P [ T L Q Q W V U K N M O N T O J H E S L N R O R N L M W S ^ K T V Q W F J T N M I T L K S Q O N F M Q L [ C U K S R Q G Q K O Q M P M I M J N P O M Q C P \ P H K R J L L I T N L O N I P T U U J K Q N T U Q P G Y J V K K P U S K U R Y K S F G G H O O H M S P T L J W Q N P L N G S M O N M P R E L E N J M O Q Q G U Q R K I H J J N O T E U X N X S R S N N V L N R Q U N J M C C V N N N T U I P V L J L K U N W U O Q O S Q L U V F K L O Y P O R K O P U M E R P J V U Y R Q T G T S M L L G K I G P H M K N L M X P T Q R T W R N O U H P I @ W U I N V M W Q M I M L P P J P K N R H Q Z P D F N S Q J L O G F I R N R ] R L N M Q I H P \ R I J T Y O P N W V N U J Y M I R P P Q K J Q R R N E K X O N J Q O R I U M E P P O M R T M J P Q H O N Q L J Q M S U K J M I M V P S S O L H U R K P M Q W T P R D I L R P P Q L D S S T I L J U U S X P R Z M E P N O F O S Q N L K Q T P P J N N O M Q X T S I R J Q J J Q R \ Q V R P K N S N Z O V P Z Q S R K R O Z U W Q M N N M M P R T T L T R U D P G M R Q P N O U P E S L Q S H P Q O O U M F M K O W N N P J M L Z N S O M O P J T O Q G P Q Z N K P W O I S M T P K H I R R F R S S R M P S T S L P L L J R U M O V K T O P J C L N O M Q P U Q L Q I J M J I Q K B K M O K F L M M S S Q F L R O H R K P O K L P K M Q J K L U N P Q R T A L J L K K F N K Q J R Z R O O L S J M U O R I J Q Q M L P Q V Q N J R I P R M Y U N M N K I S K V L N M Q L R I R H P R L O K N H L L K P U ? V R M V N R Q H O W T R O N K N Q T N K O G I J Q R L M N J O Q N [ Q O R Q U N K M L T F V N J I M D S V J R C M L N N L O P H M M O L R K I V O E Q O P G P J I F J J N T O N P E Q K J X T S L T O L J S T N I K J H T O J K G L K S T J L S L I L M P N N P K R L O I L V T R N V \ T X T Q Q K J N K Q F G S J O U J I L Q N R P P I O I R P H K N M N K M S M S S T X L ] N Y O R L J R T U M O P I P K K J X H I T J ] E I V W K U P L H G M O M X R T F Q O S R O T J S Q T V R L N E O C J N Q O K S E I R H E T O H P P R R L U Q V S N P R S T M R U R M N M I O O V Y M F U Q M T N M M K L T Q R N O V K L J Q I J J N E L Q U R S P R S O R R [ N K R O Q N H O M Q K K L N P K X T K N S Q O P T P J P N V R N S J H P M S V Q L J N R V O J R Q Q S O Q M N T O J G R Q P M R R Q N H W M L L R N Y V G P W H Q Q U I K W X J [ O O O P G L V Q P K W K P O E K W S K M G N U O ] L M M S R U I Q S M Q X J R S V K H H S Q @ P N Q P W M I K O R W I O I P L G V F Q Z I N O L T O T N O S K U K K M J K I H Q J P T S M K H N U I N J J M N P V L J P F X @ R V L M S Q G O G M P P N S N N Q N V K T S F G K M S K J I S P O R L R Q Q V M L H J Q T P L S N P Q J T O U V J T P @ N O P D R S J Q I Z N P K R V X N P M L Z O G C S Q H N R W K T S O O L O R U R Z V P N U S L G P L R I T M N V K S L Q C I L O L L X D R I U N M T N H O L T I U G N K X P P N K S H Q S Q Q L I O L T P Q N D P Q R L O L T M Q Y Q K J J R M K N V P X T P Q R J S L G O Z M P Q L M O N I T L H M P M N V V Q L L Q X M O R T I O R B L P C I L S O R V G T M O L S J F U T Q L I Q U M I R M R L M ] ~! !<!  z \ Q R J H W N M I K S R F N O U U O S N Q G P P T T T L G Y T L P S V Q N V P I S J O R P N P O K W P J P I M T R M P T Q Q J R L N N T X U P N G S R M O K J O N F P U K R b V ` V K S Q R P P Q R K L P K R O X P O S T Q K L Z L L Q I J Y N Q I P E S V Q O U N J O R I H O O G Q T \ F T D K R F X N Q L Q M T {!~$\&{$h!~ ~ U N [ H W I Q N H P O _ H R Q L P V S F N L \ P R F P L K O P H Y D Q M V J Q Q Q N T I V J S Z N O L N R Q N X S S P ] K N M W M Q H O J P U P J P U M [ K K F H V M P U r ~!  ~ e S U H D M K O I R M N I I S T L P E T J F N V O P O K M M O M E J T V \ [ P U N Q G J T R E M Q U T Z R M I T P N Q N Q R O _! $~-g3X-~$w!  W O S Q P M M M I P S X Q N L T K S X K O H U M J K Q J I V T G W T H Q G R D W V L G S N R R H T K V S h Z \ M B G M O P K J Q R K I N H G I C U M I X N U W S W L L I y!>#w% #n!A x R P F W R N U E M V W S O X O [ H G U Q N P X P H P S R Q L Q W ~! !U!  r Z P L S L F W Q M N N Q G W B R O P M H M M M S [!7&A3q= 4 &~!  b F W I S L M M Y O F F T W S R R N I Y K P O R X P L R Q V Q K S S T P I O L T Q I I L V G M K I Q Z ~!%!q!  ~ V H M P Q P T W G L M X L R Q U Q Y Q V S W X M P P H ] ~#n*@/ * #~ ~ Q O X K O F T N J L P O P N Q F T M P I R J P C Q N T M Q O O ~!~% '&% !~ | L N Z F X L L R R Q Q N R F H H N M H O T U K X! $y-~3~. $~!  W K I R U I R M R M O J N M S Q O M H N H F K W S R T T @ M O Z K O U Q L W O F S N M N O U Z O V V ~" %X( %y"  ~ R Q M P H Q Y K M _ K N K T J S J X S L N P I C N K V! % / 5~/@$~!  _ J R ` M Q T P U P I P N V @ K U H P Q R M E O P F N I N O Q! $~.~6w.~% !  c J S O N @ L M P A N O Y H J Q R N O P V O N X w!~$o&S$J!~ ~ R O R M U O U K J V R S T L O M X S I P Q S O P Q T R Y M K V [ N P Q T P K R P V U I P M K O Z P ^! %`0~8 0~%~!  [ O K L O T I K N W S V H O P \ F Q U L K X N L N Q U ~#~* /K* #~!  ] L J T N W O U R P Q Q O G R K H H S R D Q O X R F F P M P ^!E'@6 ?~6 ' !Z e O S I K S E ` H V S H J S Q T T A W P I \ T M \ |! ! !  u V J L O N P P L S T U T R H K M Q J S K T J M U J P S S T T L R I M M M A T P I L O D R K O R Q L J b!L'~8 C~8 '~!9 a V L O M W P J N J I K G T J Q H N G H S M R G W X U t![#y% #U!T q Q W M R R T E O N H L M S Q M B O I F P R T P K P O F X R L Y! % .~6 / % !  S L M H V O G R J Z N T S L [ G P H J E P S I K M J ^ a ` R K O [ O P X I U Q G J Q T J O N P O O H X T R L S F N R O T I L L O P O L H M F S L P T M O K M Q T ]!&%~1 8/0}%d!  V R Q G P L Y Q N P Y E Q X Q O I M G I W I M H P S T T p ~!  ~ | Q J V S Q Q L W U L O U Q M N M M Q K K I H I L K J N C O V U U ~!~% ' % !~ ~ R N Q P T Y P P K T S R H U Q R L O Q Q X P O O M L M [ O J P W R N A P N J K R S E M O Q K R N S M R J T P Q O H M R V L I R O O K W M B L M H R I \ V L F K M W ~" %\'~%j"  ~ V M W Q I K Q P U P G U T O M O M K N H K J Q L N Q I P I ` \ [ P P K N Q I A Q E Q J K P L D Q I U I M M O K O D O R P T P M N H \ ~! !S!  ~ W U Q J W V M R O W L O @ O Q T M U Q K T I V Q J L N Z H E Q P L U N W M J P Q L L J P P P T J J W P J V O W O T N R T L G L N I L L P L J P O S P P M I Q N P V R T ~! !~!  ~ K L N S P N N G O Q Q R J V K M N L G U W R K I I J I Z R O R Q S L M Q Z U M R H M P R O Q \ P P Q J R L K Q N N C P P Q U L K R R X U _ a [ L Q K N T V T J M R D K P P W R J Q V O Q P I W J S M Q Z E [ Q Q C J H M M F U M P V L N O R Q T M X X E P L O M T V R R J S O L S R U J F N R R T S R K P U N E O K N Y Z a V W N N L U V U N L J P U O M Q O R X A O Q K T M P G V P P I K P P I S N W R S L U L O N Z O D S L M Q R F Y O N N V G P R Q O X J N P P M T H Y S L L W V S L M T O Q W Q [ Q U P H H Q V V J K J T V U R W P Z O K I M O T P I P Q M V T P S P T V T R P Q J V J Y K N Y U O K N M O K P N J Q J I K Q E M F F T O E M V N Q L V L P S L J O P K J M P P K I X Q I M R K T V O Y J L Q G O J L M K K M ] N T I O W V K L M L M N M H N S N B N H P N S M M N S S U Q J P M N T L S O H K O P E J M R R [ M Q L M I J T M U L O Q I P P S G W R I K M U O S R T J L Q Q M P P S S P I L J P O O T R ^ H S O D ^ U F M O Z U R U L M P T F M S L Q R Q H U R R J R R L U R M D S K K [ S I L C I I R Q Q W P N V E M T J T W T Q N L U U M Q J I R G Q Y O W Q L P M U L S K I S M N T N S Q K K L M H H T P F R P Q M J Q K R K Q N N Q Y O N K S Q V I N R A R W E Q W Q I L Y G Q O L I N L M R P O Y O L J U Y R O Q S J J E L E Q L T O J O N T W K J M I U N Q N U J Q P H P O N K R P I K W T K A N M V I N M L S O P G M H R X N M J K V W Q W O G N Q T K M R K K I H I P R K P M U J M K M Q J F O O H J O K N H R R Q Z I M Y H Q S K R Q L M M M H L E V G O N T R P M R V Q N P T Z N E N S Q R I O S P P N M W S N S W Q O I X O W N H M H T M K L U R P Q S O S L N I U O U L F S V N O Q N M Q R M S K I P R N R P T U V O M P T O N R R R M U L L Q M S M S M R Q J P T C N K P _ K K P U O P H W Y C S R U G R T Q H Q J S Q J U L M W J M V L L N P O V L O U V I S N J O K J K Q R N K T L V Q V K T N L W Q O Z N M M O T T M S I K I N O Q U F U P P I U W M K O T D R L M P R W K R I R K Y R P J L S P K D E H L L M J M S Q L I J O P R F T O R L P T P K O H O N D N S R N O U R O N U K O P S R L L [ C P L I I P N H T Q T O M I R P L Q J Q I Q T C H O H M K P R H P V V M L S P P T Z P M L O O K Q Q P M T N N K J T K F O I J N U N P Q O L J R L Q B R P D K Q P P S J I L V N N Q U K J Q Y H M I P V I Q V V V V Z U N S I M K Y K \ E C J L R N R R I N H K K U R U L N W Q K T V X R V Q K W P K S I D I N M J Q X U R O F Z D N K Y Q O L R M M V Y V J J D O O P T K R S M T O J L O A M M U R L R P O N N G [ O O S M O I U S F T G M R O Q D T L O P T N N M R N R Q Q R M W Q F H Q E R [ Y D K P K R M I U J M M L Q P K L W G O S K L Q N F T N P X X U K N I L H P N U I K J M S P M F C U D M J H T I J O N Q S R S O D L M W N R Q D U I R I N S Q I H H J N M M B D L P F G Z R R P I W W U O N K F I R E T P Q Q P N N G Q Q J N P V G I J H [ R U O D N Q W M J S Q R G M H G M O D Q N J N M M O [ J T S K J B [ R L O O G L N M T L J S J L R K P N R N O U P K R O B L D J P L V P L S F I Q K X Y G H L Q J U K L P P P M J T S U Q N T R V I K W T T K T Y D B O J K T O L S L H N Q N L P R M Q R U S W Q P R V L Q L M S M O J V F I Q P D T N P N M V D S T R O O W O V I ] T Q R O J S I R W K Q Q O X Q J J V P M V V M Q K Z N H R P O R S W T H R N J J Q L S K P X W K P R X T H U S O L I E U N M R N G O S R R H O G L P R I E U V N M E G Y S Q Q W I E K J Q H I R J L P K N O K L O S M T O M L V U U L K K K T P N V C G N T M J H P R O R H M T H X Q T F R [ N J G L R [ S M O J T R U J C I O I N Q N R R S H K X S Q J V N N L N J Q J T C E P O O L J Q P K R R O O H D P R Q S S N M I M J O L D N O X G Q Q L L P M Q N T C H O K Q Q N G L L Y H H N Q P M M M Q Q N R F J W S L N S F O L P M O C C I M K O R V K N P O K I S M O J U G V I G P M L Q K U R N W Q M J V O J F O S S W N Q V V K U O D S K H F I S J N T K N K P G I L V K U C I L J S N D R G N O H N M J P T G P P L Q X P L P V N T O D L L R Q Q Q L P T M D Q V H Q O U M V K S O R K I P O E N R G H K O U W J S M C Q N @ S U N T H P S M O U Z O K P \ K Q V K L Q T W M P Q H I N Q X T M P N O E T O N T P E G K M T O R Q I L L Q J K W U Q W M Q O M I S M T S M Y P M R O C P I N W E K L T U S E T M U Q U R \ N K T L R N M C L I Y I K J O P N K N L A Q E G C Q P S K R R O \ O N R D P M H T O P N W Q I I O Q M K W K S L D O I T S \ Q W M Q L J S P N N P O H N W S P O H W P T P R F O S R P P F O L K F Q Q I N M Q U K N W N N U L U O N Y V P L H N S Y U N U Q O Q I J O Q W K J F P P H N K H Q L R I P R L I H N Q O O K W N M B M K O O M Z O P S I F I I O Q L R H F H M U T K ^ J U O Q Q W R S U R K F M M Q N U K ] K L V K M Q N Z K M J J K S L N T J L T M H J P H P N J Q Q O L L R M I M R D R D P W M T J H O S J R M M T N R N L L H B K J R G N G R L V P O M V J Q R M K R P E R P I N J R O T K H N W X R V O S V M N L J L X P P T T G Q Q E W M L O W W L N L O T K T W S L I Q T F S G S U \ M P P U M O H O P T Q O V J P U N R \ L H T I M L L R X L T K P Q M I O V Q Q S S U P N K T U S P N L N O V O("%| Q J N S R Y N N Q M O S R O O D Z F T B X S M P N Z P S O K O M O M J P R O V M P I O R I L L T J X Q Q F M P S M N L [ K R Q K V L [ L O E M Q N P K S I S O T W O N N F I V N L J J R R P E L P O E X G F N R J W L Q I J Q M F M O Q T N V [ I P T L I O S V S M Q T R V D Q T Q V N N J U W H M C O [ P T E E O ^ Y [ K$ #s R K S H M P R N Q Q K J N T R R ^ Q B O S G H L S N Q M R L O G C G O L U M P T L S S O L I F R J V M K V P W F T R O V P L L W M B J N M J M O U P N Y L D J K K S O N J N R X S T D M M J H K Q M R G I M P F J I N V K S O K T R A G Q P P Q N W N N I H P I N H S T K O P K O R M L Q I R W D R V M W T S J O J O H O S N N P J L P L M T K P J P G P I H T F K K N G N K O G U E N O I O K P L O C N R N R G O N R P I H Y X P J W N N U N T S L N U H N O Q ] V N W O N Q H Y T L O H V T M P X H J Y O T G P M M T P W H N R L P U L P N V U T R N S R J I ] N O L Y I O L I O P [ J O O S N T S R Q W P T G N R R T W \ D M Q N J W O J M J W Q V I R N L O R I E Q Y O R P V T V O K Y J L P H A R I W P O L S L N O V L Y O P P Q J I M Q H Q N R O T N R N G V O M U N R S W H L J S B P N U Q N L Q K K M O N N L V Q N Q M K N F [ Q Q U Y L N T P K M K L N G O J J M T R P I O W M P S N L R K X Q S G Q > W K L M P K O R O L T V S P N V L T P V O M R P N T R F M O K P H M V J M Q S L M Q S Y X Q L O R M F N M T R I N Y K M P S H K J L N O P S K S U P N Q K M H K P J I U Q S Q R F P Q T O Z X H L P T L V U U V K I M N I V L P P H R O N M T K Y V N S S U N Q U X M P N N M R J V R L K N N I S T J K N I W P T S K P O U U K P O P Q W M R Q Q R T T N M Q T S M S E K T R K M P D N J K N L J L X Q I T S N O K H R K R R Z P T O K O J P M Q W G J L L K K H K Q O N L Q U L S _ L R K K Q S M M P N R O N O N K N K R W S L D R F N O O I U L F J Q T P N D G R Q I H S S O K H R K J T S Q M R M M Q N P O G V P G P O M N S M S R E T N M S L P P K K J O R G Q K S O L V M I O M N R O P L P Q P Y O N X V O J J P V K I T S N W J H Y Q R M L N P P P X M O T O T Q S J T I P T B W M O P O P L N W L J N F W O K P V O K S R U S S G S M M Q T F O J O J R P P W F P N K R O R R P L U K J P I Q J S S J G U E P R N N Y U Q D W W J N N [ N Q U O S Q X R V Q K S L O O N U U T O P N P Q S P J Q N O O O O U T D R S M U T Q N K S P S Y W M L U T U P O R Q F K R S T M S Y H U S T N G M X T F N H J L P P M V Q M Q R G S M R S S L M P O S L V P P Q M N S H Q Q T R K M P W Q T W R N N P T I U M N W G O N L N K S I P M I Q T L M J K P L O P L K S S Q O T O Q I Z O P J U R M N N R Q M F W S O G K J J L M Q K S K K [ K V K X F U N R T R O L P H J M O U S M N I L K H S L R N P U T U L K S Q I P Z O K P L H U N U O H L V N S W O R O N Z U Y M K T P U L L S O N U V P N V K M Q K T O Q U R J Q O I S I J N F P Z L M U L O F R O J J K I N Q Y W N Q X L O K Y L Q O S P K Z T T W W R F R F W F P T ] L N R E W N R P D R M K N [ N U K N M Y T D N H I H T S X P T P I I X V I Q L Z P G K P O N M J M V S O J V P O N N X N J W S Q H V N S T R N O E J Q V L K R Q L Y K E I J I R V Q K T L K X Q P U O ? J L R S N W M P R R O Y U Z Q P L V M O N I L L N \ G K T Y M N E L N R L P R P G N W W L S K N T N Z R Q M S I P N I P W E P L Y X N B T P S G I G L M Q O E I S P N P Q N P Q R Q F M M V O M H O L T T S G G L X P V S G J Q R I J I E V S O R J L N O M R T X Q K G L V H Q L N Q P Q J L I H S G R K S L Q L G U K M L H S U O J I P T M ? R L G R X H L R U Q K S O K Q V K R R N ] ` V B L J S L K X K O N K H F R S K U T J R N N U N P O N S B O O Q R Q R R Q M S J T X I C P P \ K P M K J N U W N K R Q S H S L U N Y R N R Q Q R N M U D N N R K O Q J L O M P N I Y R J N S O S G R M K Q T U N L I J H S L M J N G J T K Q U R O N O W Q H Y N Q P L V P Z O S L T T U Q S L Q H R X S M P J J N M Q Y q ~!  ~ ~ W P T N M U L J J L W H N S W L X J P E C J Q F N M P E M P N V M D P I Q R T Q Q Q L N I T M L U S F I M J T P L N P M N R N P S P K R R H N J L X O S N G Q D S T H I J T N Q Q N N R Q E V L R R Z P K M O I Q M J T M T P Q L M V H J O O M @ M I J O E K J O O I T O K P I N I Z L M S W P G O J K J M Q L H M ]!>#L$T#-!. d F S E S O U S U M P Q L A N ^ R J W T U T P T Q R Q P R H N M O V H Z R I G T N W L S O X T R P K S T G Y S \ f R ? H L I N K I M S T G K U F M W Q U S O N K O K X P K U O ` O U U O K O O Q M P M I J S S O L K S I Q J S S Q T T K H M I Z Q S M S T N S S J M X R P P S M Q L U V Q U K T O P R P K L K V N T ~# )~-~)6#  ~ O M Q T R I S W P K T R W V W L I N M N N H M U V U Z J S L H W O M N B H M H I T N N X H N X X S W M J w! !9!  ~ d Q S Q H X X L T M N W H P S W B K W X U X V M T J S x! ! !  } V O J J L S N Y F P K F M M L O T P W Y S J U O U O N M O R X Z ^ \ a Y P R Y O M T B N S T R J J T G R F M S S T X M R K I R Y! $~-~43-~$B!  X D N L T L V R R M J V S K Y V K O O I Y W M G K P O L O _ J M P R I L I F V R M Q N T P R R T L K J |!~$~&~$~!~ ~ X O U U X L N R K N I L Q Q L J N S Q S M H J L Q ~!~$ %u$ !s ~ ] J P J N U S K S U M U E D W X Q U N T L K I Q P J X J L P ~! !V!- ~ N T H U O R J P O N R I N P R N I I Y H V M H H V S M V ~#,)Z-~)h#4 ~ T S O M T N Q P N W H S P J G \ M Q P P K T J O H R E O N N R H O O Q R Q Q O Q S J M K U X Q O U V [! $~.C5~.U$~!  ^ N L X O O O U U W T L I L J L O O N Q U Q J O _! $ +:0~+~$ !  Z P U P J R R U S K Q O Y J P Q R G N P I V P F I R L R \ ~""%~( %~"$ ~ W I J T M V N N H L J L M J G O N Z L V Q P T R P P M n!-# $i##!; t T J K L M P S V O O S H P M T O K T M P [ I S V S K K W W S I J J P O U V O O Q Y G [ R P Q P R S U _!H&~52? 5{' !N h W T V L L R G I Q L P O K K Q X N O M S L N Q _! %?1 8~1 %t!  a O N C N Q S @ P Q L Q R S U N P G P P K H N P Q U R R Z! %h1H: 1~%~!+ Z M Q M Q R K T S W M L T N Q J U W N G U J O K O Q K W p ~!  ~ m S S O T Q Q N F P M V T T L P O S K W V U U N ^ M S M O D L Q L R S G P K Y P I L I D G L J S M L X P \! $~.~5 . % !  e Q I O Q R N H W J Q U L U H J I J M B V L P T b ~$ +'1 +~$ !  P Z P H G N U L M M F L I R T U S J S P G E H P I T Y Q g!z(N9~F : (v!u d N I S H K K Q J T P V Q N O R V K S O O H M K M K U O V W ] X S K R P V T U H M P T Q P N D L G N N Q M C M K Z M R J Z L U T P N R P M M S Q J T W K O O H O K F O N [ ~!~% &~$~!~ ~ ] N S O O N Z S U N P M S O P N X M T P K M O G O ~!b#~%~$ !g ~ O K V R Y K T L Z M L O R H K P V R M G W V P M T M R O V! %~1[: 1~%~!  R O N V T R I U S Q Y Q O S M R K V J G K O S O Q R T K S M J U S N N V M N \ X M [ K O W W J Q K S J Q S H O Y O P L M M H Q L P R O V L O I L J M L R S M H O I O Q U L [ ~! !E!  ~ U U R ] J T M O P X V M Q P N O K L O N O U L T Q L b g ~! !  w Z N R K G O P W Q G R W O Q Q R X T L Q I N M Q Q O L L D P ~"0%~( %~"  ~ Z L T M J W N M R V L T M V K I R L N T L R P K J L O P X M Y N I O P L V O K N U R Z Q H I V P I L P S L Y O O T O Q C W I V L K E S Q O K H H H M Y S S N Q P J R P R M P N _ c U M S _ N W V S K I O O Q N R S Y Q L L G S Q N L O V P G P Z R P W O N T S N J K P I P J P N T H I J P L W L R R D T M K N L U d ~! !~!  ~ [ Q M Y I F P R D P I Q L T N N Q S P T Y R N K M M Q Q L P O U I S P Q M W W S K M P L O H L R P P S L P L M D V W N K L Q Q L S O N S N V O L G W R ] I O E Q J Z O P S E T L M Z H I W T S M L V O K N L N K K M O T L N T R H K L R U V L R \ O L M O G S K L B I K T T K U M J Z P M O K Y O L P M P Q K O J I J P Y ^ a G O U O Q O N M O S S N S R M I N M Q Q Q T F K U H L S N Z W S D M P O T M O T P L O W W Q P O P R L N U L F G N M L N O O L V M T Q T N S P N I U W J O G N R Q N O T R V F Q N S J G K R R P Q K R N W H F P F L K Q W P K Q P S X G H Q I Q J O S X M H N S T T J M R I L U P R S X L [ T P U V J U F H N O L O M K S K P I U X U N Q A T G P O S P V H N S S L R K E E M P R T E O U K H S L P N P P L K O V S L L U R R M M J R N I U Q R L R K Q G M X N V M T N W T K N T a V O R H U S S J I M L G Q L U M M M T P M K K S M N M T X N O I P P Y R T V Q B W Q R Y P R M O L K R K Q R M S Q J W N O L K K O J S K W N F K N F L I S Q V O U Q P H Q N V T R V T L P L U P H M U S T O Q S E H K P Y O I N R I L T D U T M T L O T X O S P M O I P S X P S E O G R S O J @ T U P I I K [ M K D P O B I C I U B V J F R R I R M V F M I E P S P I V L L O K G S I Q J J U P O Q K M G K J W M Q H S H L N P S S H Q X T O N Z J O R S M M O R R N Q O L V N O M N Z F S O P M M S U P O ^ W M S V M F R Q P D J L U K N L O J J F Q Q K W O O R G I L L M U P W P V N V L M M L R U U L R E Y J W O J R S S J U G P [ G P O O S M N N P U R D ] P I U J R P K O N R M K P J P R Q K P Q D R I R E Q V S N V T K V Q T J T P K N L M ] Q L M M S L L M N O Q J Q K M Q N J O L U R M Q N O I L N O R O O R L G M Q M O U L K J U M Z R S J K [ U F V Q W E U Q Q J N L P S N J K P Y G ^ P Q I O S L L O N U L H R I P M K \ I R K N K Q X K L P J P L D T W U F U L M Y V M G I S L P O M M Q S I M J A M S O I Q J S Z Q K E M G K F K [ P O V L K T T K K Q S N J P P M T V K Q W S N M M H S H K M S S Q M V Q L L K G T G J P D E K Q N G S H M U R J P U N Y L O V P T R N R I M I G R P O L J O K N N R P R K R Q M K P U O J V T J Q F V \ N X T S W S W T T S P R S Y E N Q N Q J [ L R I P M S U Q L R T M P Q R Q G P Y Q K L N K W V R P T M R Q B I T J P R K K R H K Y M H U N N S N O E S R K Q J V N O Q O J J F N G Q V U J V M H S P N V O N O N Q T M N H L T L Q P K O L P O H S K Q P O J L W N O P H E P N P T W L N U I O P R K L M F P I P T Q Z O X T O N K N G O O O T J N V L K X M L M O Q R O T O K N I E T M [ J Q N T L T M L R V P O S P W S Q N R M S P M O N M S U W S G R L P O I U T O N R Q P E S P Q R W Q F P N I O J F P D L T W T M R N M M R P T R O W T R O S P X T M T G R S M L J Q L P U N W N Q S M I H I Q M M H T M J U Q U J G N H S T J D H U S G K X R N Q S L X L Q R O T N P O I T M P Q N S J K P Z N I H M B N M X V Z Q N R J R R L V M R S T O R U T N M P N J J P S O P E S L I J Q M O L I R L N Q L R P M S J N J L J O O L S I T Q S U H Q S T S R T N T K B V Q Q N V S G N M I L P Z O I K U N X O U R L J N E Q P K P R M S H S U M K N Q P B J K J H G O J N R R N O Q Q L M G R M Q U E M N U T H O E L U M P U S G J K T U R O O Q I L Q R R T Q J G T R L L Q R O R F O T R X Q N F P U E U S W L N J V U L J L H L J K V N L R Y J [ L R L I O U O I J U H S L H N V K P N M M L K N Q L P V T Q P I V Q K K M I U O U P P O L O N Q Y L W K N S R L S N T R G L \ \ T H N L L M L N K O U Q L I N O R I O S M G L Z W S H R Q M T P N R I Q O L Q Q U K K T R V R T M S M K L H R O Q N W K G J Z E P N M I M U K R P R V M O T O Y O Q O U D W Q W Q H Y R J O P L R S K M O > O W O T R X Q M I Q O O N W L U N O J @ S H L K R P O S P N Z K P T T U M S P Q J N I Q H H T O R L K R S R I N I Q T U R Q G I V S D H A T O Y P G N F N M Z L R U H Q R M R R J M S U M L M N N T I O I F \ R G F M Y S T U P Q L Q E K S S R [ N P O R ] R M S S O Q O P R I \ Q R R P M P M U R M R P M K N J W P P K R G N T N P Q K Q S Z E P O M H S U T Z P G O L N V M U R N N J V U W I R O R L H N L I X F W N R L I O N N K Q M R I S S ^ O S D H Q N L M I R M H L Q R Q K N K T P P J M N D N \ O N K O G G L M E U S P X T I Q K T J K W Q N N L R R N H V G S K L X I K G R Q R I L E B P M X M O R K Q O T K T S N R L X N M M Q N P E O J P S D K O P R K O K J K \ J P N P O M M W U S T H R P N O Q J G [ K I T S J O N K B W K P R V K H M Q P G H Q L F Y T N O E L J B T Q T O P U O M U S U P X N S N M U O P M U V S M N R S M K T B V I S O G N J P N O W I S Y V K K Q M V D L O K O S G R O O L G M N Y P O S P K J I O W P P J M O M U N T M L Q O R X R G X H R V Q Z K N Q M M Y O D R G T H O R O P M Q M L U O L Y P T G T O J J Q R L W T O H T Q O O N T X O ] W S L X T G L Q N K Q R Q P O K P S M R O M R S L R L A M S S M O I E P N U P O N P O K X K Q L O V R N U R Q I M D I I F Q Q U T Q J N F W R U S O S Q U P O O R N Q I J _ S P X N I K S L R R U O I P K T L M R M G Q P N N I Q L U L L W R K T R M N Q M P N O J K S M R N N Q N P N N I ] N P R Q S ^ P H T O K M R N P L Q P O R U I R P N G Y M Q N P L V R S L P V T R O H W I E T O K N L O Q _ K Q S H G M J O M L M M F P P Q L O P N M R L C U T K O O U P I O Q Y G U L L O U S T O Q N W M V T S S S L U S M M J P P R L D N V T ^ R P K T R M Q O K P Q O L T X K S P T L W T M P Q Q X K W S P S M K R U I N M Q Q Q N R O L N K M X V Q R Z M I O S G O N R Q M Q E Q P Q I N N L Q F M M L P P T X L N X M H S M N K K ] X G J G I T M N P T L X N I M R R F O R J N E O L O M T U U Q U U T S T V N J O F L U O T O S G P U P Q S L M [ O L O R O U O J Q H P S P V \ Q E V R U M Q F R F N K Y Q H P S Q J V K I N Q O N P Q M K V N J U K J T L V O W Q M T P Y R M C P K U M Q M I N G M R H R Z Q H O R Q R Q F J K J I S U Q R K U H N M R N P R U U I G T W N K B L P M W N S O O J O L I J V M K V J P O S M P L J Q J S [ P R J I U M U Q P I W W R S N I K M O M I Q N Q J E O J U D I S M K P O M N R Z T M M O K M G Q V [ M W O L K W V O H L S Y N L M P G M K Q M L O H M X J U Q O W N E O G P S T P K N E J Q T L P Q P S M I K G K M M M G P L O N N I P Q T J L S V Q V G P Q N P U D L M P E S K S Q Q R H L N R R G K S K Y I J S O I R X R J Y N R S L U W Q [ O P Q O J N H G V Q J F \ N U N M P R T L U Z J ] Q G G S Q J U V O N K Y O K L L W K O V N O P J S P P D V Y Y W P W H Y W T Q O M N Q M V O L K I Q W R S U G(V%C U R W H Z M T J M M N R G R N O V F Q Q T J H M J Q H R L N P H Q M N Q S J Y X K O P V I Y T Q I P Q K N M X F U O P P P U Q S D M J S N G N M Y U R O P U S S Y K M K L P X N K I X L P N N K O K N P K G F J I P Q Q L J T M S G U Q J S U L M X K U N U U S X T Q O T P N O R K V Q J W T H D N N S C P V K O O E Q R P$.#\ H M N I L K J O W X O S J G P R T J P S M U K W L N M M \ W L N O K M P L O P J H N O L P N T R I J O H Q R Q F T P R R T L P M P J K J H N O R U N L I Q L L X L U P M P S S L Q M(V%M Y H N H G P Q M G T W L U L U K H R K O N N L O @ S P Q N K X K Y N I P J L L R W T N H U L R S U L R L N P H M T I G Q P K R E L Q I J S I R K [ S M K J Q L Q N Q T K K T T Q Q S Q P M J N H N L R M J I R P S N P N P [ Q S S I P Y I K P N R W W O K O N S H U P S M Q V K M Q Q O E S V L P O R R V P N I P R V ^ R F$L#_ N H R M H N O N M S S N L O S R T W V W N J I Y N K I N S K N O N K Q O O O O O M T N \ U I N Q N L S M T P R Q K I Q S H G O O T Q M F D O X N O P R T X P Q Q J E T J Q W N [ U L K R L T I Q N K R T P N T R S X H Q N K T N J S R Y ^ Q D W F Q N Q P W R G T W Q N N R N U L P S J D N X L J J P L N P N E Y O M W V M Q D R O P I Q N L P H N N T I J S G N N O O J O J Q T G I O R L M N T W X M R O K K Q D S K Q M R K L P Q N M O N N S O R O K R V F O K V K N I L O Q T L N P M O T X I N Q V M J F U I J J G Q Q L J N L M J L M Y K O X O R V G N Q G N L M S H H J Y Q O E R N G V V N T R Q Y N T K S N N [ O M L V L I N U G R K H L I A T K O O O O Q J R S O I R M R R Q X L L J N V R Q P K V O M H M N L T O I T N L S N K S R R M F R V S O H Q E H E F P O P J H O M I N S L P N R Q T T I S M L M G R U P R T C M K V N P L J G M N P Q L I L M R O U N R R I R Q N R M Q Q O Q U O D S W K M [ I M [ L S L Q P U R N T V O M L X H F O M O M I R E Q O S D G K S G T I [ L K I V J M R N P Q T X O P N Q T O M T S D N M K S N O O O N Q M N H J Q J M I O O M Q O Q T J R T K P K T U J U R T U N S Q I L E M V Q K Q R Q F R M J N N L P Q O U O R U J P Y Q K N O P T O L J P P R R S P W J M W M \ N M H T P F E M I Q R T N S Q R I N Q R R P V B U Q R U L P J R R R K R L Q J K G D Q S P P G K Q N K L X X I T H M Q J L G R W P S H V S I B J M M S S Q P Q G K T W Q Q U M T K G U S M V Q S I T T P P O O K N P N N T Q G J N Q _ P J K K S Q Q Q K W P K S N R J K J L R O O G W T Q L Q S L U G R R L P N K W T O N N P O P L R U Q P P S I N S K K S M R K O N T T L V R X J M F L P T G E I J S P U O K M Q W J U O M T N K S E I S X K S U K R Q K N W N N O I V J K F Q K T K N O U Q K R P L Q O J R M Q U N S R V U P I U N Q J I R V H S P S N R J S H S L W R N M Q R W O S J W L H V O D S L N P O N O S O G G S Q N O R K O V M R O \ W V J T R M S S O Q M K L K Q Q P N N Q I K B J I O J M L P Q N H K N T \ M H J M O J P N U R M I L L S L T X M P L O U I I X N X O N N V O W I T S O T W X U S N K I M U K V J H N P N I R N M X U H Q S Q R P P R N L W U M Q P N M K P Z N M J J M Z R S G M P R Q J P N P ? K Z M N Q T Q C I J U L K N R L W P J J U J O Q S P Y M H I J P J T K I N U N R F X Q N R I H H O M L R P G L N V J M V L T F Q O O I F O J K Q R L V Y N F K Q P L S I N P I I N Q H M N O L Z M V N L K S G P E L F Q Q S R U N P L S N T L K D I P M F L L I H S S M W M S I O U O I P G J F P T I G L R M F O U G P M M Z T F M T S P N K R \ U J T S P R Q F L S U V P X J I S J T S I R M N S V E K K H P K S J P S P Y P L Q X N I P T Q P O R Q M L O N O Q S H L O R M N T K K L W M S R T Q K J R I L V V N P L L O S L M O I Q K Q P O P L Q S L K I O N D L K Q P X M T F Q W P U R Q X F J O Q J Q P L S M U U T P S P P M X L \ M E Q F W N L M R F S G N S L Q Q T S P O T S V T O X W R P S W L E O E U H T H P J M I R T U F I P M X M M P O W R V M K K Z V X M F G O I Q Q D M X U F N O R L U H L I R O X P T R J R Y F O F D W D M H S T _ Y J X B Q P S Y Q Q U M J U W H M P P N J L ] G R T E F O M K N R K F Q K P M N I W J Q O T S L P G N M L M G J ] H K P X S F M O R R L P Y R Q F N R W J V S P M N N N M X L L L J R M Q F V L P S T P R V J U S I N I L G T T R Q S K D Q O X R P P N S J T J O R Q P I J K Q U M N L M R I O K W Q S P M O Q R S L S M I O M Z R K V O J L K F T M P G U N Y V U A J G J L J T P F J M C O T U K Q I R G U O Q L C J V M C O J O J N U X J V M L Q I T H Y L N R L L O Q P Y S L K F G O K O O S O Q K I S H T X S K Q O P N R K L J K F S N S X Z T V W P J S V Q P Q H I Q X J T K K Q L R Q U N S L Q U M V F Q R R U T H K O K M K E O N J N I J K E N J K J Q G T K I I X Q S V P W M G S T K P X S H T L L M Q S L R W J Q T V O L M N M J K Q V P T L Q S M T M U F S Q L S F N V Q Y Q X R N S Q J O O R L I N N T M O K T P D P I M H L J M N P W Q O R Z K W M O M O M R I Q M G J N U O R X L L T M R N M J B P N L L O N O Q U N G O S O U E F I Q L G H V L T R D Q U H Q O M M U R E C O L L M I T U N I F P V N I Q O N R V K M U L H O S L B R N M Z S R X R J U L L N Q T N R U R O R Q Q Q I P P N G L Q M R M L Q H O L R O Q I Y L K L S Q M X P O H I O T E X V K T P R W M M Q N O T L N T L O D N P W M Q M H K S N U R M O J Y L U W Q T P Q I J N Q I S R N P P I S S N L L V I O I M X L R R M Q J G S M N U T S K H M L P X P L E P O O O N M I M V L J R N K J H P K N P M T T Q J X N H X O U M F H J O W L \ J Q T K c Q L S H Q O Q R M H L F O Y W W P U S O L M W Q S Q T R L K I P V Q T Q U D P Y R R Y P U Q K P J W P Q N H L P J L M P L M R P N I R O N P O Q O J P R H Q S P F M N K N V G O J R L Q Q O L N S O F O U X P J O S X J V T L O L A L T V Y L Q I R O H Q N T T W O S N J C M Q \ S E U L X W M N P L A P N O J Q O P N O P P F Q K N J I N M N V L L M P U K J U F T I M K S H \ O H N Q I S S L P H T R M N Q S I E Q U O K N J P Z N W N K M K M f n T P Q N P S T P P O L Q S S R N D Q S Q U Q G H J N C O K L S K J U O M F N S V N F S P R K P Q N G L U J P H N P S R S N I N J M S T J L T Q L O O X C P Q M K Q Q T J Q a K C S S M I V R M Q T O O U Q R S E K O N R M K U O J T L Q S S O E Q P U M Z G I S K J U Q N T N N T R L R P K J K S D P J V O Q Q G M Q S Y ~! !~!  ~ T W V L G N I Q E N Q J P V Q K H N Q P Q N I H O G L R M [ V h Z Q O W R K U N N Q M L R Q N H P M N U T Q Q X I [ Q J X T O P M L O O P P T D S M R F O J O T N U G E S T P N M O H U T N R O O I N G K N L S N O I S W S R V L N R L J K O L K T H L H P O P K O O J Q I A G L N U J M P I V M I L K M L R L F X ~" & ( %~"  ~ X L L P G U M P N O Q Q W F U M V S N L R R T S U R O V ~!%!X!  ~ X U U K M U S J I L M T Y C J Q T X G F R K M F H R R O N O M O Q P U H G I N R R C N P R M W N R O J M J K J W N G F ^ L L D L R M Z U Q Q O N J M O \ H V S X P F U P J N K M Q U K K N W O T U A R P G G O I P L M S H P V M E I T K S W V _! %~1~9]1q%~!  \ P P R L Q H M P G X F Z O T N L I L S L S O N D E Q ~" %~( %~"  ~ N L T T Q F R U Q P O T N H Q N M D N P Q M F V M U U V R N P O X Z X N Q I O Y G O P I L R S J J R G T R G U Z O S L N J L Q W _ W Q V N V M N O P S U K P N J P Q L W O L Q J Q V O N H D P L R G J J N R S N P Q R S T P P T U X P M S S V!n("9~ET9~(n!` ` H U M O N Y P D M L N U P J N M V R R M P L P Q Y [! %~1~:$1~& !  ` I O M V P Q H N P Q M P Q J X T J N H M H O Q D L _ P ^ [ U S I I P G X L W L O L U J L Q X S R M > N N O N L J O Q [ H W ~! !7!  } Q Q R S S F I X E M R P X M L H O M O Q H J M M M S T L Q V N G R K N H P V J P K R W U P O P I S W [ `!,& 1~9k1K&&!# Z G Q M [ S T V O W M U U O P \ M N I M W B I X M Y _![(~9~F)9~(X!y f I M \ N J Z K U Q H D R Q M X G L P U M N E O I L h! ! !  ~ W H M R L E S S S G O K K R E T P M M I V K R J M Q S K M S ~!~$~&~$~!~ y L T H S [ P R J L M K N G X Q N V J H R W L T J I M P X Y S Q W C N Q S F O N K O N I L T R M Q R G S ~" %~( %~"  ~ V L T S I Q Q N S R I P T N R U Q Q ] R N S S F L W O! %~1~:D2 & !  ] O L J X S K R E O M K H S R T H W V P S R H M X |!O#~%j#~!f w M M I I F Y I P N K V Q C L P U B J V K G Q P J M U R P Y! $~. 4J./$|!  _ N M P V S O R N N L I S O P O J J T O L J T K Q J K N S N G T X P K N J L O P T F P Z O R V U N L S c ~!3!~!  ~ R Q K V R M K G J P M P P L R K L R U J T U Q T U S O O ~" & (~%~"  ~ J M V Q W L J N F K E Q M \ M M Q P P W M Q M O [ ~#~+~0y+ #~ ~ U O G I K N C O O P W S T W K Q Y K E O Q M P J N N Q L V!&&~5 =~4^&~!/ Z N K Y W P N R P S K R B Q V M R T T G M T O S R J S T N R M R I K N H G N L F U O N N K N J N L G K J U d ^ V X R W O D I R M L S S G J O N J L J S P O G J J S P T M R X ~! !~!  ~ V P G K J N V J R X N F N R K Q O V [ U U L S K N [!'%j0 7~0 %X!  Y X O P K G I T S M P W Q F L W G X Q S P P Q M N H ^ F `! $v. 4Q."$~!  W K N P M Q T L P O T N O L N U S N N T Q Q E N M X M J K S L M O J W R Q P P L L K L U J Q S P P H O V Y S S S I L N P K \ K O I L G S F S G G V Q N K L T L T O J U O L F X Z d ^ _ T N W O R H M P Q F T Q J T R Q Q S N M I N S W V R! #~+.0~+~#~ ~ \ P V J V N L N S N Y Q V M M N T R S O J T K I I S M K P w!~% &~$~!~ ~ W H M J G Q P D O V Q N U Q M O O N V P P L S O M M N R N M M V Q I J R M R H S Q T L P M K K L W N Z U P O V N M N N J Q N I Q S O C I Z J P I S V Q Q Q R O M X U N M K G J S T N T W K K O F N P N P F N N P L U K R U R S R T T S K N |!e#~%G#~!e z L X O P R M M P S I D F N L O U E M P M Q I Y L Q Q K N Q Z y! !8!  q Z S Q T C J R V S U M P Q S M Q R Q U K C Q M F F P P T U N G H L T I R K L V L M K N T S K Q T D Q O S W K E M I R X F Q U P V O R Y O L R X M W K L Q ] P L J J S R L V P N Q R R E L H R O H K T H S M J D Y P U P S T S P J H Q P L S O P p! !  ~ ~ \ S M M T T P M J I I Q R U P W N O I V P N V [ M N J J M L I Z W W K Y M L U G K R S Q Q U K I J R N U M R L Q N W Q K G G M U N R H Z U R Z T U R S U K M H W O L K Q L N M U O G R R ^ L P P H T R G R P R P R Q M J G Q S O P Q Y H J Q ] J N I N L E P M S I S R L S H U O I M S U P D V R Q M P L R [ O Y B O Q S Y ` L Q U N T O I N E W N Y L P R P V H J G O E K K O R P R F X M N J I K M O J S J H T G Y N W M V E X K J Q X S N O P Q G K F L S R Q Q Z H P H V Q T T N P O E L P Y Q K K I R W O K U P W H Q U N U L M M H N E L O N S S L J U J O W N N O R V O W S ^ M V K P O H R O K T O P S P O L Q N M ^ K U O O Q Q T J M T N M T E U P K U K N L V O V Y L X I L Q Q U U P Q R M Q R C V R L N M H P R K T V U W O O U P \ V N V ] T V Q I T R I V O X N Q Q H S S N K X M N N S G S T M L M D M Q H R N R V J R M I L U O N K F G W Y N S O M I S H S X O U N P T R T N L R L O R L J O L O T S U Y W K K O P L Q U T Q S T O O N U I P K N Z R J L R G R R H H N H E K Q Q L Q H K M M N R N P T P P O S Q W I O X V M N K S V R J M P G M O Q S J R Q S M U C V T Q O M I I R K O O P O O I R N M Q L L R N U P T K O S M P W M ` M L G O K W J H O M X H R Y M N G P G M I O M R Q L K O O J Y W L M P N U P Q Q Q S N S P R G Q P X F V M U S V W N I O P T L P E U N M I K T P E L L O W E L R P X W O J N Q I F N N V N Y K O H O L Q T O I O S R R M J H R N M P R E T M N X W \ K K E O N M S Q Q I N K J O Y H P N V O M J L X P O S N Q M Q M N J I O P Q N Q T K O N R O O H P K R M P J Z Z U S R X G F O P Q P L Q P Q Q N T I L N G Q Q F U Q O S T F M K N I T S G S H Q M M P R N K O M R R J O Q G S T U T L E O I P B L O L S L J L T R L D A D K N U N H T \ M L R V C L P S O L W L G J J R S N K O N S P X K O Q M O V P V Z D Q R N S B S P M L J L T \ N W N J P P Q K F P I I O P X M L N V D H M R M Q M S O P K T J L P ; T P O T S L N W V R Z U M R O R J P I M O C T S T O S R F T R R M G O R O R J J F W M N V R O O L N K U P M L N N X O Q S O G V H P L P S Q K J W P I V J I M T R M Q I V L O Q J V T W O L R M J Z N T K M S S P P T W I R P G L O R J V N K R P L [ R R M J K N M Q F R Q V N M O M S P O Q H O J S L F O L M P W O R G R M R O U N N J H M O P W L O W ] H O O K E Q U O O Z H R T Q E J N F M H M O Q T J S O R U P M S U C S L G J R Q K P Q M T O P Y F P H M W P G U K T R U R O G Q P R L P L O K O O F L T H I N O R Q P Q K W X O X K J X N S P J N L Q P K P E O K L R H N M L J S P M Q K I R S L J T Q M X L V S Q M R N M O L T U J N N L S R L F N M R Q O Z [ G Z O H J M V O Q S K O F S Q R U P Y P O P H Q K K F N M I M J E M K O M H J M X O K L T M T R O Q M M V K O O U Q J H Q J M I O T O L S U H N L O Z O Q M K N H K L D H E M G N M T V I B K Q Q P Q Q K N H P P K P M K P X K Q S K S Q N X H K O H J O K N S M \ L H L G N L Q S M T I F V Y T M Z M S M M U K R M O O R P J L P J J M P M F S V J P T Q Q Q M H P Q X Y M I N N R J M M U R N P P V I T M W L K X M J J L S U N T T S Q S M O U O Q G ] K R Q T T O J S P Q [ J a H R N R Q W V N I Q I H L L M R N V U K O N I S M P L R Q R K S N O U E W K H U P Q I L W O Q J Q M U R T N P T S E N P L E Q N M T V J J P Z N Y O V S O P Y K F Q Q V N [ L K U M [ K Y M W I P O S H M R S V N P P R P L V L J O X C M J F O O N O D M R I O J J S K I Q O G R L R W J K P V E C Q O M M P I N P L T M Z E X R N X L E J Q L K Q R N N Y R H S G L T O O S L R M C R P R I Q Q G Q I V P Z U U M X M O R K V Q P P S S M T I U V R I I C P H L Y V R O M L R R Y M O M Q K Q P Q V K O F E L Q M M Q Q Q S F S Z Z @ X S F O M M T K K R S N J I P P S R H T Q O S M K K O I Q S N Q Q P K T Q V H P S S K P Q T P K M U N J J O W V N V R W P J N L R N O O E L M T P Q R M O R P E D J H I Z X W S N P N O N K V Z N V M J K H V P L O \ M N N O Q N R S Q Q H M T V P ] T H M M E P L T M K M O J N N K M N V L S S [ M P H K K N M L H E M O I I J S S T P K M N X Y P X J T N R N T M R U R S H T Q L S M V U V P P O T P I S V M O K K M K H L O H Y R M J S I J Q P G [ Q P T N P H O O L M S Q R T T P R U O N H O J P M L O V J Z Q N L T O O O S Q K J R I S L G N N J J P J G O S X V O D M T N O R M P H X R O [ Y S N S \ S J O P V G L U Q P R E T M V G I R M P F P R T T J N R K G M M J T S G N M Q R D M \ P N R G P I O T M N M Y M S Y M L X M M N U I D E N X O S M J U L O R U N M L T H K O B U L J T O C W L R I V I ] N P Q T O R S I M H J M O K T H Y ^ O L P R H O P K N G R C Q Y I ^ J I K T Q S J X I M S R L N K S T O N P H M S L I M N I M N F M M J O R M N N Q X G A G O S H I Q M Y Q T I U M S K T U E N H N O M K U K O P V P M P O M M N Q L W O N H E L O P M H J Z M K S M R U M L J M I O J H O R O Y T O K A Y F Q L P S M J V O Q N K K \ L V S S O Q P R G N L Q S P I Q I J Y P K S N Q W P I S Z L M F P R N T O R O V M K Q U Q P O Q T N J Q M P O V P N M O J P O R P R O R O T O S R R K Q N Y R J M P P U Q F N R O Q L O E Q S S O I H E N H R N S Y Q V K O U L L P N D M T R T P K F N O R F Z X H P M O R S R I T G O S P M L H O S M L M O L O R I O O Q S Q L O W ? F O R L P O J P J Y S M P E W O P U K N O Y M H P P N L S W T J Q P V J M N H N K Q M P E J N S N T R O S N O I T W V P R L P K P A S M I J G N M T L P O J J S J N L K Q U Q X D S P U N P R E L K Q M L Q U L O P P R H R T P N P O M Q I N S Q K K L Q P P Y P I S P H Y F E P K P N O J K U K R N V U R H J N E U Q Q R N N V J D O R O Q Q Q M P V D F T P H L K J M E N U H K S R O W E J N P Y G F L R J H O T K Y S U Q R M L N W M M L D L I M L N L ? S O F T V P P O N T C W C L J R M K S V Q U T R P L H I L O O M L N K V P M L L M Q K P M I M G J P I G N Q O F Z P W X [ J R G Q Q U R U Y R U E L H N O H Q P L P N N Q C G M H G S K K S M S O R N K G V R N E O L Z M L N U I K W L L O R Q W S H M T K R O O O R M O O I H L S V V Q M N Q V L O M G R J Q W K O W S G ] U O L N N L C M K P G E V N H K Y R \ L S W Q O R J L ] P Q O S K R J M J U I L I P V T N S L P K W Q X Y N N N S Y F H Q F P G O Y O R T T D R E J H K R P Q Q J P V Q O N R I O N K O J M W O N T S W S U S V M S I K K O N R L J