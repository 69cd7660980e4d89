SIMPLE  =                    T                                                  BITPIX  =                   16                                                  NAXIS   =                    2                                                  NAXIS1  =                   96                                                  NAXIS2  =                   72                                                  EXPTIME =                  600                                                  DATE-OBS= '2027-01-07T00:40:16'                                                 END                                                                                                                                                                                                                                                                                                                                                                                                                                                                                                                                                                                                                                                                                                                                                                                                                                                                                                                                                                                                                                                                                                                                                                                                                                                                                                                                                                                                                                                                                                                                                                                                                                                                                                                                                                                                                                                                                                                                                                                                                                                                                                                                                                                                                                                                                                                                                                                                              G U Y N Y A Z W S M J D M M @ Q M ] K P S W K Z C Q R F P M O S I R Y H K Y L R R W E M E G @ P K G ^ B C K K \ W N C W I P Q Q \ H F D E \ P ^ Q I I K J T W U O N U W D > V R O O R H B O E F Y E W R R Z H R L K L V = E M @ O I H M K e M N U P R Q Q S L [ S [ E N T E R J b H 8 O K K U ? S I L Y D L O B I D Z S S K O N M Q J X H Y O Y H R W ^ P R S R L I Q Y C Z O J U W V Q P E D R I O S Y Y N J P Q M K F K E Q P S E \ W D I D K X L P J W E I F O P M J W G R [ I M J ; M N Q V [ T U Z F ; W D G J X S K N V E M X U S [ d R I L I H W Y O [ T C H Z L O P U W ] @ J H X N M P [ U H R = O K M J O Y [ a I R A C V ` V b Q P O I O N E P T N Q Q Q G E Q \ F W S S ; K G G A P V F Q J N ? Q P T P W ? M N M T ^ D W N O M D Y M Y I Q U U R L N J P Q I W N M T N D X T X S G W K M K M I R K X I P N J S M X N Z _ W O F W N X Z > A Z K G N Q L I P N T M M I N N L V X G L E C M > Q X K [ P Q K K O E E M G A Y S S R ] Q J N S O W [ O V K R I W I G X S L R B V Q R Q F H O C V W Y M Y H H R I J V O N P L Y Y M V H [ L Y T K V R O X R Q J T H G B R F V S N P L W O J N H [ H R O X E Y B \ Q P Y K Q P Q E Q K M J T H @ L V N L O N T D X U C L X O V U W T O O Q N L T I X R N I Z Q T H H G V O M H U K S E R V T C L T > O J Q \ Q Z I N D M C N R X V I M U P B G G T K e J B V U X R L M J : O G 9 I G X H H R P N I P N Y P O A ] Q : M M U Z ? A K P K H S J U O E Z M U F L S R J B ` P I Q T T P ; J L J V L M H U S ^ O G P V N Q H = J M G D H Y \ A R Z P Q B M N I N U R P W R I M G H L R S V A I G P F X F L L ` W B N N U U I Q T \ V \ Y I I Y V U U j Q J K _ J S [ Q V J O R U P H P ^ ^ J I N b R W L H S T @ A \ M 9 h R ? G S c \ T T ^ J N F T M O J T P \ K N G d U U a M I V I W J I K I P I F O U T ? R U H T Z W F J I O V Z J K = J U R W C ? J J L R O Q S U M K P V Y P H S L J W ^ Z R _ K N L M R R J [ R S K N O J T L S X J R U L L H L H ] O H K N a O P R ^ F R [ J Q Q N W K P [ F Q N A W M K Q S R J H J R K I S N E Z T W R P a K X Y M J A J F H U U U H f I J [ W ? N U E R Z R P I T B \ M U U ? S J P Q K N Q V L Q X T E K O H K Q R G D C R J T V D N O R R N ] E K J H Q \ L W C G S V T T @ Y M T > X M F U J L D K T S X U G X P F L @ Q Q E L L W [ h U d S P H O W S T A U L Q W I W @ L A L U N d H 8 Q F V W Q G V L M D I S L [ I P Y A H T T [ L \ N X U ` X Q V ~ ~ ~ u P V S X N R D A F H G U M F F G V N I Y R U _ \ L L [ F D ` O M d s! !u!, ~ X e K T B @ P D Z Y T ? M L U X E W W D J L T K M O H @ M F J Q Q R H M X B G O F = S Q F U P W E V H R a! # $d#M!R h T U G P O I G L T S X O T _ U J ? P L K F \ U Z P T C W V U \ v!~$~(~&~"~ ~ R W V S N L b L H S Z G J W K Q U [ V Q F D S N Q W ^ J Z Q O [ Q N M P Z N O Y E E O D W G H O J \ g ~#~+~2_-,% !  b G W N Q F L N O T G J Q M @ M I G O E U J V G G Q M K F U f ~$s/~;<6 (N!~ k L J L Z O _ T P F D F G M R G T I L K l P V K = E P C \ G N V P \ K P Q P N I C S S Q Q U F U F W U! &~6YD :j)'!~ c O N [ P = I K L I E [ M S W N H _ W E Y U V M W G Y N T ^ V!=&~9 JzA~,~"n { _ L U M Q O P Q M I Z E Y W V T S P K G X H W H B S X K Z Q G X Z I J L H P U K P G O ] S J C R T ]! &~5 Ab8~(y!d c F R W H P M Z H ^ U N O Q G [ O ` J H N G J I C V J P R F Y! %~2~? 9%)Q!~ ` P T J J _ I K Q N R X P R S R T A Y Q ] T L Y ~ ~ ~ { \ R Z K = T G G Z D N Z D \ V L H O H > B L H ~# )3.~*~$ !  Q M Q E G I M N [ O G K F U I T S G X O U Q \ F I Q U P c J [ ~" &~+ (~#\!  V B S F P J T K E H I F K R G N I O M N J N g! "2$~$5"  ~ D O L X I E W D O U N U Q F W F Q J ? \ B C f! " # "]!  i R ; R G I O a M L B W H S N O V N _ F S [ N Q ] b S T K O M U ^ ~!2" !~!  a C E Q ` I R L L X ` J L H I Q X P M S ^ J S ~"#(I13/~' !~ k T J S L ] I D N \ M T Z J A = < D O M S @ W O { ~ ~ Q T S V S J K Q R X Y H W H > _ K M \ T I V E Q Y H P U H Q _ M I K ^ r o f P G N D I P X P O [ S L V G U R Q I G U E F H Q ~#~/I? <~,~"~ ~ ` W P G H F I O S D X U B [ P E L F P M Q b D N P S X L Q O T S F S S A V K K R L O K W J M H X I R X @ Y R @ O Q M R O G ] E E N I P P D Y L K M R X T S P ] F R C H I F S S T ~#0-~:~8~*~"i ~ a S = ` R K R D W ] E N X P W P C K H S N C T Z a D R X O T O ^ D T P P : U H G P T X L L Q X \ Z W M S N C S N X Q W T N O @ M H I K P Z O R I T K V U ] Y V X Q A T L L E S \ g!~%k+ * $~!C e S J Q P I N V M F K Q [ K W S V d G O Q ^ O I U N M J D H Y P Z O L E Y V T M I T H K L V Y I M R O H M W B F P I I @ S B Y K W T a X I F N B S N E E Q J V M U Z Q I L Q K V W _ ~!="k" !  ~ F F P N b O S I G O M Y U J M Y O W Q S G D O ^ O M X W R X R M D L C R R H B I S R K V R N P O @ Q ? Q X Y Q Y K K R W @ H F O M S S W A B S b S G O Z O N T U Y M @ @ N c W N R U W l r m p P M Q D V U G T C T R W P W T S T E a L A O I W I ` ` U G W Q L J D h E J P H X M V K V M R Q E W > L J M \ Q Y ` M L M Q N _ N L Q Q Y K T [ K \ B O O L O X Y Q S P W @ R N E O J B I L D W D M T _ Q O P L P K R J ] N \ Q S G U W M A Y N _ O J S S Y F F U R ? E I @ R H U I M B @ M S J < \ Z M O ? Y X \ ] J T M K M W P S C P Q D G M O \ O M Q I O F S L J M O R U M R d P E W Q K R G W G W K I X R U > X J J F E R X \ Y P Q L Q M M V [ P N H O E I V N L K S M R b P O P Q < J L P Q M Q I W K Q F G H P W N N Z H C W H K C W _ F D L O Z Q E L I N M G T ^ J F S Z G U C B O T Q : T M S W E < P I V E G R I E A Q S P N P O S N K Q R B S Y P S Q L W J P K Y H G N Q P W > E X D W A K B M T X U K M O V M [ Y S J T G L U N E X I L L R W I F Y K > P O M [ B H F S T K S M N S L b [ S L B P Q K M Q L [ Z R V W T _ T N P X Z I A V [ [ O ] F O K S T O K Q N T W W N V N c B K N H V D V X V R Q Y [ S ^ Z T J G G H J X M P G N U H Q K R J V J C Q M D M F G H : N F J D ] _ 9 H Q Q U Y Q Q < T N T K L P P N ? \ P C H \ K J E N H K J X F N U H N \ S J I I L O U I S J U G G K J S G M N O D P [ B ? X R @ I R ? O W K F T J [ N V M O X ^ W J R R I V d 9 ? R S T X T L V K T S P M _ U R U Z Y U U J Y N J A J O I a C T M Q O L N I @ Y G G H ^ L T W L Q I S K X O ^ O [ U E C K I T J G E S J H N R A F M W D T S N C M C X [ O L L U U W A J M I J S T A S H T N O F N S V a Y S F ] E Q U T ^ ^ R V P A ^ R V J P J R O J X R R M J R N M \ Z P O [ W Q J T L I K d D M V C c B ] U U K I W [ = a F H G \ R R L S J I U S S P Z F F L A H H T K X R O F \ V X Z I Q M Y P N I G R Q Z O R R a M O [ T H b V L A ` M E L H L = U M P D L R [ V ; P J T Z ] 9 L b W K K K K G H N T U ` C E N [ R P V M _ H I < L X U V Q H L A O Z G Q X Z T Q Z I R Q O H J S ` L J L T P X R Z L S R T H H N P X = c P [ I > Y ^ P K Q X B V G M J B A F L M I H V \ a W = M J H I R H N S K L F Y L Z U G U M Q U W K P T D Q Q Z S U Y G Q O F S G K @ W J L P N L M U D L T V U Z K Q [ O Q J I L G O M R P E B T Q G S N Q K K I O A U J P B U P N M ^ R C \ R M Y H S N M Q O P S D U S R Y I D O F R I L X Q R ? U P W P J P Y \ T E C O C G _ ^ P Q U X e E R T R Y N E U N J V P Q D L B R Y W H O S N @ P d A F N Q O G I I M H Q J C Y T L ^ L \ S L K S \ G S L P V I J Q U > ^ Q D P O U W ? R H A D K V R Z G V X O K X : T J [ D = Q N W J Y H F F I _ Q P = V Z V Y a M H G N J Q C K W G H R \ ^ E G H M P S W Y W N M J J C H W a M O I K O I F R ^ K F M U J L M C L Q X Q T I U H M H B Q T D R N Z P I H A J A K I U U R X Y N I ^ L P U R M F O A D = H N T H S C Q T I K S T Y M S K c J H K D E M X \ Q N I T M U H S J U V C D M N B R K X Y U O \ a K H R W F P K L P J D I K I ^ O G S Q Q I _ Z U B C C T C M > X K O P N R > I X K O ^ K = S S C Y R U N A F I M L I Z U d E G X O B X X K C N K B K Q S E G M Y K I Y G H K ] Y Q F H N S T \ Q H T Q V O Z A M T S U T H U Q I O G O U G E H S I E W H a Y S [ A M K J T R Y J Z N L > G U J = K R J M _ K M R N \ M Q T F G J N O T U F U F N I R L S J X W X L F N E S Q E T Q T [ P K Q \ V V F V U K ^ M 8 I P M I I M P W C L I ? N O N W N M S D C J J a R L Z H J I U O ? W Q S P R W @ Q H Y K P Y H ; E P Y Q I I N U I V Y I M M K R M M X J W \ S V S A I R L N V Z G Q S S D @ H [ L N C W K N T G K N F P W P a Z [ R M < P L L S Z O L U Z ^ S Z Z M P X L T N T T V N N V N O a J ] R N N I X V K K G L H T M E I N T Q U [ [ a L T I F N N T V K O [ Z K U Q V X M E S W B C G Y K W Q L I X I J M D J B K O ` N = S H R M E N ] L T P L I Z ^ P N G I X O D K W [ B M P O [ L X H J I T O L [ G M H F N G \ M F O [ E N M R F F U T W O O E V J K L R O M V N Z W J G N U J T P W K E U J R M < O M T N D K L = W D ` 9 [ 9 U V I M G I U R Q Q ; Q R L A Q F S S D U Q N O Z A R L \ 4 Y D Q X U M c L U K M O L S A a J P W S [ U ~ ~ ~ l Q 2 T F U T C Q V O T \ ] P R W V > V ; D J O M _ \ M O M R T T H O V T U J F O U W T G X Q L T O I [ O N P G V ^ I M S K T Y N S ? @ R ] P P S O P R W R U I P T L W P I M Q P N S S! " # "~!$ ~ P D I D Q [ W Q _ Y X S R H T c F A H _ K O O A Q K J M O R ^ R _ B N E P N N A : R O Q R F H Y U V R O S N H O G L D T Q N H K O S E Q U D V G M L S W P P T W O N X W H D V S M j" & + )}$ !  W N \ X M M J B I [ N @ G G K P P Y S R O B L O S J O U K ^ F I M F G O I K W Q V O Z A O H P Q K b V J V U M H O V ^ F I I O R V P > P ^ a U I U J Z Z H I K P Q I K K c B R V a ~"~* 2i/~&~!u f ? P R N R O N G L E N D M N T W E G D W > M W M O Q B I T U ] Q T [ R E O N Z M Q J Z M P P J R N M X J B W R O \ R S U G F K W K H E ^ N L O P N E R \ K K Q L Y T T H C K P Y ~"c(U/ ,~% !C j P H S [ R H \ B N T A R Q K T J D P G P O N O J N V G M G S I S K L U V ~!  ~ ~ a K K O F V \ D N L G W S Y N G T J H U X Q C Q N Z U \ P \ S S ] E Q H N K L N H P [ Y [ N P O Z! #'%~$~"- ~ X H F L M I B M b J F R N J Y M V G F S I B E H S V Y O F N R F I J N \! "r$~$;"  ~ \ X T U A N L L M N \ @ K Z T F G O E V X L R P K H S S O N ^ F Q N Q K M C L Q W L ] ? R X J P j ~!W!  ~ ] ` J R ` O K U U : G J Q V M S Y X L g Q J Q ] @ T O X Y J T W W P Y W ~"~) 0k-~%~!L Z X N W S L O U V [ S P K B S H H I E S \ P \ L T T X b Q P V I H V L F P Q W R V ` N P J Q Q Q H M ] b U M Q S J b D S T V Z T K G U U W G ] U H M W J L F W N U J Q Q C S Y L T ~$ / ;[8 )~"  ~ P R H J K H M N J I M J O D Q F [ P K W G P G S _ Q M G O ^ C J N F K N b K S S R ] L L L L R E S ^ P R M V W P [ I R S P [ J Y [ W W X V O U M _ L W R K I I O P H Z [ I R J W ~#@, 6 3C'~!~ _ Q V T U R Q P S D Y @ O I R S K W I L J K F \ N J N K I K Q T S G Q E K R K Q G U F Y U > W Y N N E E B Q G U c F \ F B H L Q L U P T O I ` Y B H M K T a I C T V F \ D I M _ Y j!C$~(9'J# !  J H P T M M V Z Y W S J I V W H K P I Q R P S ~ ~ q e P F K [ Z T N F L [ B P L T X M V T M \ A U [ Y V J V J I F N N M K _ Q ^ G Q J ? D O Q O A U Z Z E W K R W Y P R 9 ; Q H ? V ~!$!~!s!  i [ R X Q Q J I R J Z V T R X F L R N K R P Z! " # "&!  p R G H K U U > F L T N J X W [ Q D U K K I G B R b T Y N Q [ L I Q L S I \ K R Y H K L S I T Z O b M D Q B G M I Y Z R U J ] T b u n a X L X Z Z S Q N T M K X P L M S N H R T L S ~"a'p+~(~#0 ~ Y K T H J R M S a P @ O F Q C D P G N M R O K S P L V L V X \ \ J O V M \ P O V T e G G V U Z C X C X J S \ P R U _ U P W M C Z K R P V 7 W _ D V G V F J J ? I G Y M M T F O H b! $F. 6~0~& !$ V I U ` X J S S F U Q H \ F H G M d S P N G R 9 J A L a 7 L O R N _ L K @ M T D Q W E R R M O R R a S T I W T A F E L S Q P V V L H H K F _ [ N @ K G O O M T I ? N P R Q L U Q X! $ -+5-0 %~!4 h B M X Z H W Z H G S R P Z J O R J I Y Z c L S K O U a K M I R P D J P K [ M J L N P M ? P U ] D J Y M Y = d O a R E T H C W V M Q Q I U O N W X X T H M I X Q N V J T M Q S P \ ~" & )O&~"w ~ \ Q T C Y H N J K = @ [ Q P S C X V J R O N S P H J J A J M M K Q V > H G I > K D O C K U [ M M W K L F R F J K P P Q P M K R T K O C U N D L P B I U F F R D U P T F P P M I J ] C ~!x" !~ ~ \ Q R L K R P M N E Q U F Z N @ R X M G H G I O Z I T M M K K 7 J R S O P A E K G P A L A M X ^ S N P F J G P R U P J K ^ T S O I L b X @ R C O K G G B T S D L L D G ] R O [ G K X M Y u | l W E O S g Z B U X R E Q \ B N M V Q N W ^ O L J Q M J G R G \ @ E D ^ H = V T @ S ^ R 8 K Y R J W G P R S M N G F O V H 2 T W A M R [ D R T @ M B J N K Z H M R J Q Q ^ F J U S E F P J [ Q P I U G _ G S T Q \ C X M R = ^ ` H W J > T U X F R T P P V J K G P W W J O R E G Q Y [ N E H K ^ P \ V M N V S R A @ T E M G J b B [ C J Q \ E Y T D O I L W D a D K E [ L U S N S M T F M D T > K _ V O X N V I K G W N M M Y X L L R O N D V O Q d S J I Z T T O H Q J J ^ Q [ R M S ` W M V K V J Q A Q T L @ I E S R @ C N M R E I W K E S Y E L I K B J M _ S L H X Y P S I P N D K Y M \ H W Q I Y M V H M [ D O P O L X F O P [ Q P P K C M P S M T N S L W ^ I > K O O \ O Q O A [ L M F S N S P Z U M F V X E [ S Y R L G P [ M Y F G Z O T O Y M [ J [ R Q U Q a M R A N L L B > P W R T P O N S M R S V X G U P Y X S P L T M H A U O Z P V F O N S T M @ J B R V O Q I A @ N R L [ K Q R K K U Q T W T R F K U H U G U Q O U W N E L S K Q I Y T H M M L H H K O R [ O N \ M P O N M X W U M O Z ] O C I O S W A O L Q Q T Z O P V Z Z B Y M R S M K S P D L Z W S Z H U P N M N O D O L ] M \ S K K L U A R J M K K R S U b Y N I H R U U = D F F P N L O M @ O K N D Q D C P N V N E G X M [ M G Z J C K M P H S S Q L \ ] N G G N F N O R ` L L Y L T E N Z O M H W T Q G H U H W S U S I = O V M I U T N J G I N T \ J H G Y G R F M Y G L K M W E V O R M P U K R @ X J G O _ U S T O O E S G K H Z W K H M I Y D C U N R Y A D H J F U X ^ Q E M S ? R L P T N W S O J J I S V I I W @ L S X T R L ] I H G U Q @ Y R E c ` J S S I K T Y H T Z T B K W S V N D N Q ; J F Z J _ K R _ B F P I L Y J K P Q Q H ? O N B L C Y M D C B S T M T L K J Z W R L W J R R V U T L S N [ S Q J R I T P E U N ? S B R T H J P Q Q X D [ N T F M V O M L P S N Z Q L V Y Z ] W T I I _ Z G S I @ U F Q Z K Q Q T R X T R M J J P U Q H N D A M U L J O J H O H N M W b V I P D ` F Z I B \ L _ D Y F U L N R P M S F F Y N > Q T D M P F Q @ Y G B [ ? E L K B V L I X O N P T G O K Q P X ] F I V T B M S K L ] R G S F Q K D Z Q S Q J O \ U P F P L L P P W ] ] M Q F ] W U E ] E K N O O D N F W M Z T L W L X R W ` M T T T Q N O Y T S C C F L T G O M P Q I N Q Q Q P I R _ T T O T S g I D [ Q S U ] \ F E D D R L J J D F H [ Y Q N B Y T Q H Y F I U W R P H P D S K P J O O J ] M U B D L S Q V Q S X M Q [ C K X H O N V S R C M Z F B N M V P O H Q F U O [ S ] H H I N b X O K Q ^ M H T O O I I O E P H V Z X O H ] A C E [ W U I H Q T X P X V P J O S S D T [ L