SIMPLE  =                    T                                                  BITPIX  =                   16                                                  NAXIS   =                    2                                                  NAXIS1  =                  100                                                  NAXIS2  =                   80                                                  EXPTIME =                  120                                                  DATE-OBS= '2027-01-06T21:00:00'                                                 END                                                                                                                                                                                                                                                                                                                                                                                                                                                                                                                                                                                                                                                                                                                                                                                                                                                                                                                                                                                                                                                                                                                                                                                                                                                                                                                                                                                                                                                                                                                                                                                                                                                                                                                                                                                                                                                                                                                                                                                                                                                                                                                                                                                                                                                                                                                                                                                                              K R L U L U L S Q I Q V > N J Q f J J Q W P Q F Z \ > T S X C S V R E R H T R I X K L Z I L Y J K M P O X J O W X G U M H O I H J R T N I V K X R Y J V M J Z Q O _ M L L O W V L U F I G N N R X B W P Q G W Z M J O V ? T K M P S Z I T G T I \ S Q H K U Q I @ A E J J L H M U R K G H O Q S B V N S J P U P I P F O N @ M U S M P W S O N X I N P T S J K ` > Q K G G Q N F U R V O L F S P K R H R G Q V ? F O E M J Q T E Q Y Y L K U P P V _ Q L J P O I Q R Q L V M N I H V J C P G H M W M Q R N K G S K Q = S P ? I R Q P U I F K Y N N R W I H R ] E L F Q X G R Y Y Y Y _ W N T G L I \ I a A > H K S N S T G N F I I W T X K M Z Q I W X \ S X R I [ P J T F ? G M L G R [ X S O C ^ @ N I ] Q O J S L L Y ] X G H ? N O Q V J S T M V O H J O ; L L W S K S Q P N M C ` O O U L P F X U B U D L S O R @ V J O P V N N L S N T R R S L [ R B E R A T ` ] ? I Q I S L G W G L L K R Q I K [ D O U I K Q N C V N Q [ \ W I N G K E P M W G J H L U Q L C > W ? L I F V G H O N Q T S U O @ J L Z N S Q ? X G T F N U Q G E F H N M M = ? K P C D ^ T S P G Z Z X N M I B G T A V Q R R P N N D R Q I N Q Y D G H F _ T W P ? N R Z L H U R S D M E D L O @ R N G N M M O ` H V U J G = ` S J O O C K N L V J H U H K T J P N S N O X P I T O = K @ H Q K Y Q J T B G R I \ \ D F K R H X I J Q P Q M H W T W R M U S Y G I Z W V I V ] ? = O G J V P K U K E N R N K P T L Q S X U Z Q Q T Y K Q K L U L P I Y C F R P @ V N Q N M Y @ U U S P O Z O Y F c V R S P H U G S Z J R R O [ R H H Y Q L Y Y L R I ^ N E S P O S U Z W E S M H H Q J T I Q \ Z J P T [ W E X U O K G A X M M T M D N T S S E O D K P S G A W Y M M A D ^ U Q R Z G A J I Q E G S H K Q J M O J K O U M V O M K Y X W K I J I V Q N X ? D N W L H E P S O S F M V E \ Q V C S ` M H D K S ` U L O H V S X H ? G O F M R N S S U E I \ T R G Y N M K M H R H W ? A Q P O K H R Q I S S N O E @ P S Q T T N M F L H O K @ N N [ D R R J K Q L R M U > E O J R Q N D J K \ F E M R Q L L M R Q N T C H [ T J M U B O K P M O > > F L I O S Y I N Q O I G U L N H X C Y G D P L J Q I X S N Z Q L H X P H B O U U Z M S \ c X b R @ U J E B G T H N V I M J P D G J Y I W > G K H T N @ T D N O E M L I P V C Q Q K Q [ Q K Q Y N V O @ K K S Q R R K P V M @ Q Y F R O W L Y I U O S J G Q O A N S D E I O X [ H U L ? R M ; \ ~! !C!  ~ \ L O X ^ P I P a J R X J J R V Z L P R E F M Q \ V L Q M O A U P N U Q A C I L W P S R G K K Q H I [ W R Z L R O L F T L V T L ] P L S N > Q F M [ A J K W X U A U L W R X S a N I V K S P {!n$j&H$~!~ w K O Q M I N K < R A C ? Q Q T I S T O b O M S ? P M F V O Q N Z R G F O R M I Z I U K ? N G W U b Q Z L R J H U Q M N P O E M Z U P P E Z P V P T C O U S P P B O K J C R R G N L R W I W! $w-~47-~$~!  X ^ Y P K F M U \ X M W R O R G G O R [ I H B P P E N I E R K S G P S K G E M R O O J Z M L = L J N O L ^ O P U F B F G O R J S F B F M X U I d H X O R R [ S T X S I B L L R N W J b J Y!I&U3~=E4 &~!$ Z I H I T J M V H K V M E H Q E P N H R R O K K T M G M T @ T @ Q [ L V H E O U I S L L V M S N J K F < I H T D N D T K X P O L X H R S L J T P A S Q G M H T O U J F M [ \ S Y P U Y L W! $X-~4c-~$~!  ` D R Q A Z L K O Z Z K M J O U I V Z U J F R W C U G a k o P Q P X M N F O Q V Q O Y H Q W N S a K E V G L K K S \ K V I P R L F O Y Q R T T W Q N J U X T P M K M O Y O H X R H M T S a ~!~$~&h$~!~ ~ R O @ _ B V = \ T L P N ^ Q U N I O L O M H P S O a ~! !C!  ~ N K J V H \ R Q B L Q U M M K ` J T R I X K _ K P A L R N Q I T G T O V Z O M N B G Y M J H H S S P @ K P O A [ D C M S H [ R ~! !!!  { H M O R V N Y ` G P V J G P U Y U L R V S X @ Q V U ~" %*'S%\"  z P > O ` P V A A O d ] ` I A X S J T E L P S M R R I H M V S S d R = P T D E K T N Q L S K O D > D P J X L Q U K U U O K G C W Q j V L Y P Z B W S O Y Q J K [ L = H M L H L P W Q N ] K J! % /~7`0 %'!  Y T \ T V @ L L G E I R L S C G M Q B H G M Y J U P I V T ; C R P P Q N Z M N G E Q G M E T V I P P I N S M K R G S Z @ S Y L [ V V H O H N F O T N N Q H K P J L U J P H Q D Q G E V C Z!H't6~B 7 'w!; i A N P G O J Q K O > N S N S D P N T P F E ] \ Q H Z N M W N U U K M X E M P Q c Y N [ N M R E \ V K P F Y V L Q \ E H ] O V C Q L M V P Z E M S J Q W K P N Y X W T M T S H G b M N K j! %-/~6~0 %9!( S P N T M W T T R Z P V D N S T U [ a @ M R N H Z P H L H Z Q X G S M K O S G A Q ] O S Q Y V Y N I ] H K P E ; S G [ Q O K U K N P X K ] O Q P R H F L R E R M S O V N S N D Y O M W N X ~" % 'b% "  l T N W R N J Q I J L O M M K X R N R L I N C _ R Q X ] K N W P J L I K N D O H H L V T P F O Z L P U M K T I \ R U D Q 8 [ I K L P I O S O K W Y T P M X K V Q X O L S Q N V S B L O I P F U ~! !Q!  ~ S L R U ^ \ R K O T L B N M V T F N ] J L Q U E J G K M O P U I U W Q M R I M E I Q H G W R U R S B P R V N ^ \ E K P V K Y W W Y I G L N F X K P P E T O N M V I \ Y M T U W M R W \ L P N N P _ X f W K I M N G U V I I N F Z P V T J Q O W W I P O Q R Z L S Q R S V W N L R W T L U @ I V S I L P @ N H J N K I J [ R G W T M O I E S I S S _ Q V P I O H P L Q Z C H K K J J E J R O N K R W K T e K T J J R U M M P M S O M P N J N I S Z U K @ T B N O O G X J B I Q V Q M @ D T R G F U U P J E S I I V U R L S L L R M P O D X Q D P N M N U L U S A W M L T K P Q I I I O S D R I U N K Y L F O M M T O Q J Q Q Q ] O M \ Y O H H P Y J F V T M Z H E \ R T L K N P Q Q \ M N V N V Q T I V F P V < Z L O P O P K M Z J H N C Z O I P X O J T S X T U D U L L Q V B O H O G S Q P Z C Q N J S O S T Q K W I G P F R H U U H D X A Q T M N ] X Q ? Z Z I M N ` M R W O U R \ S X R I T K N O N X W U N P M Q Q T P I R N O O O O W V ? T U L W W R N J T Q U ] Z L J W U X P P S Q B I S T V L U ] F W T U M C M [ V B M E H K Q P L Y Q L R T D U L T T U K M P O U K X Q Q Q L M U E R R V S I L Q [ R V Z S M M P V G W L N Z D O N K M I T G P L F R V K L G I P K O P K I U U Q O W O R G ^ O P H W S L N N T Q M C Z T O D J H H K M Q J U I J ` I X I [ C W M S V S O J P E I L O W U M M G J I E U K T N P W U X K I T R F P _ O I Q J E W N X O E K Y M U Z O S O N ^ W ] M J V Q W K J T O M X Y Q M X J L R J V P R W S H R O G U G H N C Q _ J L W K N B T N H G J G M R ] [ M R \ K N I \ K R O U P I ^ V V Z Z S C S B Z B Q V b J N S A Z M S Q ? S L J N ` N X I M L ] V ? N F G E V T \ Q V P G G [ Y G R J _ P D J P O N L G M X U O I Y Q O M N [ N H Z T Q E Y N T V S N O A H R Y J J S R K ] I B G G F S Y R J V K J \ R P W O 9 G K S U M Z L Q S S O ] X ^ Q P K Y L O M F K J M a D I V \ L M A K M S K P S P D M [ Z J T I N V N ^ T R L T F P N F P Z A Q K \ [ N = V P T D G C K M Q O A G U P M P Q M P R T R B L L X N L E O K V V T D D K \ Q Y U D H Q T G G F A Y U P T I K M N L S V [ R J D K Y E R J M R P R I J G E U D S I U J R K C X I L J E U W O H G Q W L 8 T K D T [ F K S W R J T O I Q Y I S R J X W O ; K H U K J [ I O N I E C S T J X V H S M M X N P O M U = O N R S R S S Q L T H U \ G > P P a I Q L J I M W Z M J S R U E T K X N ] S M T R R T N L X @ N N T J O R H K P L Q N G ] T H M T P T D S L I Q V W N K F H E T K L H M D H V I R W S N N O Z R E ^ N Q P K Y Q ^ O T K W V X Q U K R E S \ U L P H I M M Q U P J O D a S O V N M W J H H K Z E M U Z K \ I P A ? H R C N M P A L Q M Y M @ Q G R S W R Q R K N F V L J X T C F L H U P K N P L N T M Q T P J S S F M H K \ O T N D Q @ U V E G H V M Q Q N N S Q A Y K S S _ Q J L O G R M I W L V Q R K L X F I O N L 9 L G H O A J H N O G V N J Q G N G _ J L U Z P D O H I H L R J E I = S X F P M D @ U @ T P X T W L Q Q J ; N c S I Z V W W P V R T R P S E N M P X E _ T G C V M Z K U O [ W S P I T U C X G L ] N 9 E J G M I G L U V D I W C L [ R X U O N J P I [ P I S D T E T W O J O O R L Q L F G T U O K I T G R H T T R V V I E M F _ Q U L T U M T T H L [ T P P T L R K W Y R X J V O P S P I K I Y M M C K V L I G L F L R W S G T Z P J V T Z Y Z K G N M M N E M W Y W _ H U J E [ N L N < E L E G V N M \ E N \ [ T [ K @ E U K U Y ` Q T R F [ \ K W L N Z E P U Z < I Z \ W [ Y M V G L O ^ P S S Q N H H K U M ] C P J C M M K N V Q Z ^ T H X O X N N L O T Z X R I U W P T ] O M W < N U V S H H U D S C L U U V \ M S J F S N a P K U S B N M @ M J U K Y S S L I Y U J ] Y J O O F \ Z M D J P P K O f H M P S G K F C Y T M R N V Q T S V K I D I G E D P Q R W N X W \ K N S J N G K R R K H M U R T L E H K O W Y N M _ S Z ^ H P H M X U I U W L W A @ Z \ R W M V K I G Q P G \ H I F J S C Y H C U E W O S G P O N S G N U b b S K ] F Y L F F Y U K O P P N R P R U L T O M V N R P M Z E T P I C b L R P P J V H O E S A O N M T F P P R S R R O R U I M I W \ Q O W X Q R I F W H N T T N J \ N N O W W Z W K F K G J O O N [ ~!$!j!  ~ \ W D K M N S Q P X Q H S S X T J R O ] G Q R S D M Q F X P C G S K S [ W Y L I I Z R T G H V O c Z V G K H K L H D O M ^ K X R P V S Q P I M L B J N R R S H I K L P U Y O N U E P L V O M ~" & ) %~"! ~ Y I I Z Z T G H G P O X X P O Q ] D ` S Q Q Q T U V N R H M N S M T Y Z V X J K S D F R L W w ~! !  ~ T O L U K M R S M C Q M O M P U N N > M Q U : P R K R S T X N P D Q Q J E M Q R X a!%& 1~9~1~& !) Y Y M K R L Q S J V U Z M J V N R H X Z N D X G P I O R I S O D ] N L N T N V R Q N B P O ~!x$ %Z$ !e ~ L Z X W X M d L T L P ? J R J S T C P I ] Q G J F ? D K H U M K \ P Q W K U D A d!o) :~FC:f(~!~ b F Z H R X K W F H F G L = X K P V \ C Q B P N U P F ] P E C M W J L L B K G T V W T I ]! #~+ 0M+t#~!  f R T Q P O S S V O P M F T E J J R H V Q Y R N O S Y J U O O F M J L J X O V Q b!#& 2 :~2 & !- g F L P V Q P M ? K D M N Q M ? L I _ M S H ^ K W V P N T P M L U R H U Z I O N F O I C [! %~0~8~1 %E!  d M ] M T P P M ^ U X N P M U N P N \ L U P J L N D K V L M X W N W K I Y S ^ J [ ~"?& (b& "  ~ M P Y T L D Z X Q L V L T O H C Q I X P R L D N N Y V T G X U Q ] R O T L S I Y G D I O ^! $ +~1 +:$  ~ O X U N N Y M N a \ M ` I O Z [ I R I U H R U E O \ O Q J L L E R K Q S O X K O G S ~! !t!& ~ U F O G O Q W J U L N P S K M W T c H U L O Q [ Y L Q Q M O I K N N O W K W R K _ @ H J N Q ~!c$ %Q#~!g x ] S D S Z P R Q S [ U J R G M L R Q O K K @ K R ^ M > Q G K Y K U L H Z M L S Y J V P h \ S X K N V K S Q J H J P P \ L ] N G O P K Y O J N W S _ Q F G X P G K Q T K ] O O V O R > Z F Y Q p ~! !  x O F E E L ] U U M R P G S Q S L O J U T I H T f M Z X T J F O O R M S U \ Q J K D U Q M K O Y Q D M R D F V N M V T M H I Q G Q H Q M V F G G Q K [ K S T @ V L J M J V ^ V Q U Q J S Q L \ G E Y ` G T F R K V N N Q U Q V ] T N J L M R Q K P O X G U Q R L Z Z T J L Q K O E J S P P U K P K L @ Y Z N I J Q R J T O N U M Y O J C Z S b G N A R H _ O P U A V K L ^ E F [ V U L J Y O I N K N I I L O V J N W S E I K S W Y J S a N K L O D T I K = F J V V I W M H ^ Q L P J ] O K Q L P R I O H F G J K K T ? N X O R O N L N U U N U S L G N L R R R W B I W E K U N ^ Z T @ L P N V L P V P K P Z Z Q P O P S J M W K C D N L K N N P K Y L V R V N T P N F X Z H O D N S R M O V S Y B R M T I D J T S Q Q I T N Z F C Q B K J R Z Q I Q Q U \ D E Q G R I P U [ L F N T V V H L S G J W Q S U \ K ` V P W X I W C E M O J P M I U I O G W \ W M R < V C P O T P Y E N T T J S I A A L P S V A N X I F U J P N P P K I O X U K J X T S L M H T N F X R S K S J R C L \ M Y M V N [ V J N V h Y O S E W T T I G L J D R K W L M M V P M I J T L N L V [ M O G Q Q \ T U X Q = Z R S ] Q S L P K I S J R T M T Q G Z N O K I J O H T J Z N B J M B K G U Q X O W R Q E Q M Y V T Y V K P K W P E L W U V O R U A F I P ] O G M S F K V @ X W L V J O V [ O T Q L O F P U [ P U A N D T T O G ; V W P F F I ` M I @ P O = G > G W < Y H C S T G S M Y B M F B P T Q G Y J K P I D T F R H H W Q O R J L D J H Z L Q F U E K M P T U F R [ V O M ^ H P S U L M O S S N Q O K Y N O L M ^ C T O P L L U X P O d [ L U X L C S R P ? H J W I N K O G H B R Q J Z O N S C G K K L W P Z P Y M Y K L L K T W W K T A ^ G [ O I T T T H X D P ` D P O N T M M M Q X S @ b Q F W H S Q I O N T L I Q H P S R I Q Q @ S G S B R Y U N Y W I X Q V I U Q I N K M c R J M L U K K L M N Q H R I M R N I O K W T M Q N O G K N P S P O S J D M R L O X K J H W L ^ S U I J ` W B Y R Z A X R Q H N K P T N I I P ] D d P Q F N U K K O N W K E S G P L J a G S J M J R [ I J P H Q K @ V Z X B W J L ] Y L D F T K P O L L R U F M H ; L U O G Q H T ^ R I A L C I B I ` P P X K I V V J J R U M I Q Q L U Y I R Z U N L L E T E I L U U R L Y Q K K I D U D H Q @ A J R N D U F L X S H P X N ] K P Y P V T M S F L F D T P O K I O I N N S Q S I S R L I Q W O H Y W H R B X b N \ V U [ U Z V V T Q T U ] @ M Q M R H ` J S G Q L U W R J S V M Q R S Q C P \ R I J M J [ Y S Q V L S Q < F V G Q S I J T F J ] M E X M N T M N A U S I R H Y M N R O H G B M D R X W H X L E T P N Y N N O N R V L M E K W K R P I O K Q N E U J R P O I K [ M O P F B P N Q V Z K N W G O P T J K L C Q G P W R _ O [ W O N I N D P N O V H N Y K I \ L K L O R T O V O J N G A V L _ H R M V J W L J S X P P T Q [ U R N S M T Q M O N L T W Z U D S J Q P G W V O M S R P A U Q R S Z Q C P M G O H C P @ J U Z V L S N L L S P W T O Z V S O U Q \ V M U D S T L K H R K Q W M [ N R T M G E G R M L E V M H W R X I D M E T W H ? F X T D I \ T M R U K [ K Q S O V M Q O G W L Q Q M U H J Q ^ M F F L = M L \ Y ^ R N S H S T K Y M S U U O S W V N L Q M H H Q U O Q A U J G H Q L O K G S K M R K S Q L U H M H K H O N K U G V R T W E Q U V U T V M W I = Y R Q M X U D N L G J Q _ N F J W N [ O X S J I N @ R P I P T L U E U W L J M R Q < H J I E D O H N T S N O R R K L D S L R X A M M W V E O A J W L P W U D I J W W T O N R G J Q S S U Q G D W T J K Q T O S C O V S [ R M B Q X B X T Z K M I X X K G K F K I I X N K T ] G ` J S K F N W O G H W E U K F N Y J P N M L J I M R K Q Y V Q Q F Y R I I L F X N X P Q O J O N R ] K [ I N T S J T N V S D K a a V F M K K L J N I O X R K G M N T G O U L D K ^ Z T E S R L V P M T G R P K R Q W J I V S Y S U L T M I K E S O Q M [ J C H ^ A P N L G L W I T Q S Y L N V O ] O R O W ? Z Q [ R E ] S I O P J S T I M O 7 N Z O W S \ R M F R O O N Z K W N O G ; U E J I S P O U P N ^ I P U U X L T Q R H M F R E E W O S K J T T T G N G Q V W T R D F Y U @ F < V O ] Q D N C M L ^ K S X E R S L S S G L U X L K L M N U G O G B a S C B L \ T V W P R K R A I U T S ` N P O S c S M U T O R O P S G a R S S P L P L X S L T P L J N I Z P P I T C N U N Q R J R U ^ A P O M F T W U _ Q D N K M Y M W S N N H Y W Z F T O S K E N K G [ C Z M S K F O M M J R M T F T U d O T ? E R N K L G S M E K Q S R I M I W P P H L N ? N a P N J O C C K L A X T P [ V G R I V H I Z R M N K S S N F X C U I K \ F J D T R S G K A = P L \ M N S I Q O V J V U M S J \ M M M Q M P @ O H Q U @ I O Q S J O J H I a H Q N P P M L [ W U V F S P M O Q H D _ J G V T H O N J < Z I P S X J E L R P D E R K C ] V M P B K I = V R V P P X O L X U X Q \ N T N M X P Q L X Y T L M S U L I V = Y G U O C N H Q N P Z G U ] X J J Q L X ? J O J O U D S P O K D L N ] P O T P J G F O Z Q P G L O L X N V L K R O T [ S C [ E T Y R ^ J M R L L ^ O @ T D V E P S O P M Q L J W O K ] P V D V O I I Q S K Z V O F V R O O M V \ O b Z T K \ U C J R M J R S R P O I Q T M S O M S U K S J < L T T L O F @ Q M W Q O M Q O J [ I R K P Y S M W S R F M ? F F B R R W U R H N B [ S W T O T Q W Q O N S M R F H f U Q \ M F I T J S S X O G P I V K M T L D R Q M M G R K W K K [ S I W T M M Q L P M O H J T M T N M R N P N M G b N P T R T d P E W O J L S N P K R Q O S W F S Q N C ] L Q M Q J Y T U K Q Y U S O E Z G B V N J M K O R e I R T F C L H N L K M L C Q Q R K O P N L S K ? W V I P O X P F O R ] D W K J P W U V O R N Z L X V T U U J X U L L H P Q S K ? N X V d S P J V T L Q O J Q R O K V [ I U P V K Z V M Q R R [ J [ T Q U L I S W G M M R Q R N S N J N I L [ Y Q S ^ L G O T D N N T R L R @ R Q Q F N M K Q B M M J Q Q V [ K N [ L E U L M I I c \ C H D G V L M Q W K \ N G M T S C O S G M @ P K O L V W X R W W W U V Y M H O B K W O V O T C Q X P R T K M _ N K O T O W O I R F P U Q Y a Q A Y S W L R C S B N J ] R E P U R H X I F M R P N P Q L I Y M I W J H V J X O Z R M U Q ] S L > P J W M R L G N C L T F T _ R F O T R S R C H I H G T W Q S I W E M L T M P S W W G D U Z M I < K P L [ N U O N G O K F H Y L I Y H P O T L P K G R H U ` P S G G W L W R Q G Z Z S T N G I L P M F R N R H A O I W @ F U M I P O L M S ^ V L M O J M D Q X _ L Z P J J Z Y O E K U ] M K L P D L J R L K O E M \ G X R P [ N A N C Q T V Q I N A H Q V K Q Q Q U L F I C I L L L C P J O N M G P R V G K T Y Q Y D P R N Q X @ K M Q @ U J U R R S F K N S S D I U I ] F I T N G S [ S I ] M S U J W [ Q _ O P R O H N E