SIMPLE  =                    T                                                  BITPIX  =                   16                                                  NAXIS   =                    2                                                  NAXIS1  =                  116                                                  NAXIS2  =                  118                                                  EXPTIME =                   60                                                  DATE-OBS= '2027-01-06T21:00:00'                                                 END                                                                                                                                                                                                                                                                                                                                                                                                                                                                                                                                                                                                                                                                                                                                                                                                                                                                                                                                                                                                                                                                                                                                                                                                                                                                                                                                                                                                                                                                                                                                                                                                                                                                                                                                                                                                                                                                                                                                                                                                                                                                                                                                                                                                                                                                                                                                                                                                              H L U O V Q T K ? K [ _ I Q I X [ E U K W S O Y P T I H G J P O N S R ` O L Q J P I N M H Y K 7 X A O [ J O M c G E N A U ; O B K G F _ G M M A J A _ C M ` _ C ; P K O [ A Q D I P [ Q E S ] S H B 8 O L Y N J M K e S B N O R X C \ ] O ? ^ ^ W L M B Y Q Q S O M P V S G N g ^ Z U < ^ S P I < P C J L O D U L V T H h O @ T H M W < O U X _ P V P T U V N H F ` P E J L [ S > F V L [ R P A g S K > E S V P V Y C U W J A G ; K L O N ? s P K Q K M ^ V Z G [ P A Q K U W O K A V G E N D Y N W Q W B T S C V H J G d D D T W O N a V X 8 P R O M G L N S N H J K O I N P X M Z ^ R ` R ^ L Y U o T K R _ X R T N ` _ Z R L T J M ? X ? @ G J F B Z Q V S I W S [ Q Z T J = I > I T M J J ? F > W J U T \ U Q R T T G \ J Z O S < J D L R c K T J Z ^ Y D < C D I ] M I K a M X H F [ I c @ S V D R P M O T G S U F D G U D V B V E U = S X G R C I U F J I K Q R U P Y Q W ? L P 9 S W O W P Q N W G W V W @ P ; ; [ \ R \ M I V M B L 6 A A Q Q F ; \ L I H I G G O Q O M O ? O ^ Q Y C V T @ H Y U J C S F H L R Q ] e \ a R X O Y M ? ^ K M J ] K M D R > F Z X S D E < V A I G @ W _ ? [ L S C T U Q = G M C [ S Z P U L @ B U S @ K d ] ^ D > U O Q ` M Z = E = J ] D P D M M N H ` R U C ? ? N D X U Y R 6 M R C \ J > F _ N 9 K ] X W I O H M X Z E F U N C \ W I ^ L @ S G R N \ I I @ H Q S ^ _ G K I @ U T X ` [ Q ] G \ H A K Z K F P H U I N B P Y Y = M Q N J Q G S ? ] J C C ] E O N E E L V W S > L Y L N R N D Y S J O T H B V O H O F V [ B b K J I R D E E P R V ^ ? H O Y A \ I ; J J _ S H Y O < N Q K f Z A ? Z K O U ? R i I V M M B d O J I C R M T ^ U T ? M E ? D Z L T B V H J h ` K V Z V H P Z Z H H U R C Q P X F Y N L P Q T L J o V ? G N J B b N X U 8 Y @ B K Z V S ^ M E T M Q U T I F V J P W L [ M X R D M P f U E ] ] F Q M H M L j B U Q V G U H J 5 W Q T Q ` O U J R I U g 5 H B Q V E H = i V L G A T E U [ N B [ Z I R W N R \ ] H g P ? O ^ Z I ] E R G H Y N Y A V O J L V W L N Y > T M N S O E B S M O L : : P D M S ] Y L U N < Y N T [ N Q Y D ] A H A D [ Y T F D E L I Q ^ Q N J V J = Y \ T Z B S \ F P F I S J Q \ g C [ P S H N ^ N P Q S M T W P V R Q J ^ J N D K C K = I I a J _ a H G _ J d I W G V W = b T = R > T T G D I H Z Z _ A D K O [ I M > V W M ] > U O b Z V Q Z O f S O H I Q V X a C O V R ` E O R 4 I = ] O M I C V a _ e \ U I c W P W J C P I _ f 8 K P W S N U ` X F P P \ N R L A D X P T [ U H T _ G C P Z U Y O Z ? R G O C R G E M J \ N R O W A S S M U G T a Q a > 5 V E Q M c J G J B I O P F C _ N H W X H < T Q I O M T E Q T N g F U X [ M _ N ; E F \ ; V K I T A ; Y I D H F a J 1 N W R L P L A V Z P W S ? B V Z 5 W R K S S N R : K P J \ W V Z N M M J N O U X E W Y A K ] P ? U N [ U F C @ M b L Y T J N < ] J B d J P O Z L G N Z V _ J L V B Y P C T Y U U M O Q T ` [ I F A J A E F P I ? S V F S V X R R V F V J X M D U F Y W P W P T \ C K J T Y E @ V B N J S N C U D W J M h N H Y N U Q I D b K M L G Q ; h H N J ` T G O K I R T E R O Q l Y H P L H Q L X P S S _ N M ] I J B X S M N O Q O ^ K 9 R C G V H 9 9 I O H G @ C Q R f U D T S H W G V T Q S X N J D R O P E F N J V ` H J G J > N ] H a B R 5 O F P Q P J O = ] S ^ Q R P I Z h U P \ E O P K P S Q L 2 I B [ N J O B J G a N O V Z U A L V E _ K L Y N U Y b U G c S a e a P ] g L O d H J P O i Y V [ H P N R N Y F T M B U W P R K P N a I K N O O Q = U G M U K N 9 W S R O \ V D ) H N E @ _ > R ^ Q [ Z O d V R X D U V P R Q A @ D N W Q G T N E L C D \ A A H j L f I @ B A R ^ ] R R _ ? N Y J K K ` e W Q V H a X R ] L X L R Q F X X K E G J F W W K T K V S \ ] E R K E Z V Q M G F M U ? V T _ ? L P E L T N H M U M S > O ^ W W Q Y M M I P U _ P W W O O P H Q Q T L J S ] K S O > Q K K T Y Y P O [ [ \ F N S H Y L < P S H V N P O M Q O = [ I T M R d M [ X N A V P E I G S O G P N Q L H g E a P ? Q H B C a S G U M V H \ D S N ] F W E i S \ \ X _ I I F Q ^ M P Z B Q Q W G J Q L D G W S ` F R _ W I G [ A U M = ^ G A K L N K D \ W d J U E W 3 = W _ d R P Z \ V O W Q Q O V M Q ] L P _ = N S W a H H J O T @ W B C t E J ] D [ Z U O c @ O ] O J Y \ D Q M ^ T d U W M L T G P Q I N T P @ f D V C S L Z E R a J C ^ ^ < Y J b L D P 8 K d J S [ Q O J B ? [ P J G R F ` e = S ? 9 > G R I U P V ` ^ E F K a W S I G ^ C D L F J [ J G G F N ] c B M _ Q J O V B R M G S d K T T Q H D L H N J Q N M L C S N G O L R L V f T I Z R L W M G K ; ` _ U W L K @ O < V h D M J J R > F Q C Q g R ^ U E a L V Z < c G K S Y G M D R O [ K E = = Z T J > P [ < [ M T A G I R S _ Q D H ] O X J \ O ] P H C ? M < @ L M Q e E K P I L M C Y J T C G L Y P R A T G L d Y E G X I : T 8 L S J P [ @ V M _ J N \ ? J [ O ? 9 = J Z V < G ? M f } v L \ R J P ? A J L E I \ N Z U T Z Q D = 6 O T ^ T C b M S J N K M X I B U Z K T G V Q G Q N A O K \ @ ] R Y = D U G M 5 X P O [ O = L E J C G ^ E e S L L X W T B T M 8 [ I D g O J a ` H X K B \ G ? Y S ? I V V Z : ^ A b S q ~!E!~!~!  l T c G > L S F N F U J @ W L O Y V V T M T V I N T O ^ @ Z K [ [ G Z W [ V O L U N K N L I 0 C T W O V P [ V X J M V V C U ` f I B I H T P O Z ] N \ E G T J K I 8 L H X T K C K 6 Q D V U I U P L ` T Q X H L I W Z W L H ~" % ' &F# !  v @ F e W F O K P ? \ V Q [ G _ F L R O M H T R G U M [ a P Q K H M T H X _ ] Q R V E V V V O Y G N O Q K Y L 4 Q Q J K P F ] [ S P N @ Z D L W \ Z _ [ [ @ M T E O g H Z H S ? S O I E J N P G N B F B Y Q M E T G W T k!8$K,E2C/G':"  ~ J @ P W ` Q K K P W F Q B D ` H U D B F P L N M Z N ] C J Z J D ; M F E U N ? N R K K 0 U ^ V J V < i l S _ X X X N R Y U G Z N R V m S I V Q R O < B H M P G \ W F E K K M Y E [ P \ H G D O l Q M M 9 F N A R G Q h ~!~&^1 9~5~*1"~ ~ R L D V H P N L B [ R T ] J R V \ W B 9 d ^ S [ G Z I P J K ] F U ] V U J C L Y Q F @ S Y S K O c ~!J!~!~ ~ b T [ V j M Q [ Y E V O N ` P T K F [ M J C O G L _ R H H = U R N B ` K L G L L O G Y ` Q M I P V I J H Y w!:%/. 4H0~( "k ~ K N J J = D @ L 3 > ] P R L T g [ L O I Q O I S V i W A ^ G Q X S I K X G B W R W P C S F M d u ~"~%r'f%h"m!  b H C E ` = E I > G [ = G N = I ? I P X ^ X X Q @ I R G X U H Q U S L M 7 F S H V P L W M R a T O K N [ S ~"~&>)7( #~!D { G V X F L ] M W P ] @ N D C @ J _ E V G F K H W O G _ 9 K I F Y O I N Q A S R W R P E B M G ^ y!~& /W4~/~&~!~ w _ ^ Z M L R @ T Q Z L ` @ J N S S ^ \ d [ [ Z \ B W L V A R V R N E R M P L H G c ` L R [ ; Z J G T K Q l ~!~"R"+!N ~ N U Q H L L H U P F < [ _ ? = N ; ^ N G < L E C L G X 9 > K U J N a O _ W \ F I V C V O V X O i ~"~*E9 @ 8D*1"~ ~ Y \ V W D D V V T I U U W P V \ h u ~ ~ ~ r Z ] [ M S P A W B F V C Z A P Q ` Z E = B U M N W O E M c M M a { ~ ~ n a B J = 5 R P d M [ ] [ K T \ W N 6 _ W Y [ X O < F W K [ P D b Z M K G ` F M O ? M V C R X V P \ ~"5)G5~= 5 ) "a ~ Z M R O W [ D U N X L R I N Q H ~! "j# "h!" u c M C N W N D S M > Y ` O D S = L : J I K U I U @ [ R = ] J M U f N K B B ? ; D ? I N V K > D U H c F E U ^ _ ] ] O ` e D Y N K N O O W L Q N T ] W Q B Z H Q S B C H F h!A$~*~.~*v$~!^ s ^ P K E [ = L D D N S F 6 H W t! "~&^(~&X"~!  Z S N R A G S : S J H ^ P O H H F K @ Z = T J C K U F D @ ` G E V F G E P O W O : G i [ R ; L L P H b Z N [ D L ^ W Z M L K P G W O > E ] C 7 A Z I I D V Y : K U K A Q K ~!w# $4#G!~ ~ Z H L \ G L Q M H e S L R K Y O k!;$e)~,~* $G!% ` W / M P Y C N O M R R P M S B ? Y P U P H F E D F K L K P K J M o ^ ^ J F V H I W T K ] Y P R F T N X B M O T H L \ [ D Q h G L O K B J e b U R L X E \ Q M S [ S E R T ^ g! !  ~ q X R W R G J J R J F Z ? @ O P T B ~! $ ) +z) #~!$ f ] [ R X Z W U R E I O . C S J V U P I < E V P B X K L _ Z O W H F H N F V 5 Q 8 [ M M \ e A J ` J Q 9 > N X R \ L N R S b H H M M O I ? G ? 8 K N J Z e X l M N ` H P L 9 R T W ^ Y K L \ I V M O B G T X d ? L T Q S S ~"&$~%~$~"  ~ n N I D X A G T H P X ] H R P V U M 9 M V X H 3 V U Y O C A [ ` K Q E R X V R P T J M G B I G V R = J J R T P N P B L K U ? O \ R L N W 5 J V Z 6 M T T B N E M Y M P Z I Y U U V V G T L U F R S Q c X a M R c X X O L P m! !~" !^!  _ V R @ [ K ` L P G D P F [ A O O X H R K R W N L @ 9 O C O * B ? [ T K M S L B I L T K C J Q \ L ] _ K f [ D P T K ^ D L O I H M [ B X \ _ = M M N ^ K M A Z K > Q < I R M > ? W M T N \ U D Y ^ O C C S R D V M H Y \ ` T G Y ~ ~ ~ \ N I T [ I A P B Q E H Y N ^ T J b B S M S > I R < U _ T J M _ J I S W Z S R R W E R J D S U N [ Q C C L V C W B [ F G > P N 9 ? \ J C U [ T M S F P O O J M O ^ ^ H P M N L ] M H U M g O W D = Z W O \ P I G ` ^ ? X Z H I b K Y J K ^ C L X S K S A U Y l ^ I T f O P D O ? G M N [ H ` M G Q O J V O J M R N I M O P b X > C S _ I I T G Y W J A Q A S J Q e _ J F F Z J D G \ M Q X K @ J Y M [ F _ ; K j C H I ? O G V I R ] _ P P F D ? V P H U Z J X W N N O M D L c < = P o T Z a U Z \ W L Z Q ^ B Q J N @ M O V X K B ] L a O Y Y ? Y H B Y D [ J J R V K J U I S _ R Q W M R V L P G N E S : B d K O K ] I V 8 W J W D G H O J Y L J R M P I J e S ^ N V Q V O T I R R Y N D _ Q O A S T Z N U J L X P B > G K @ H V G W F V N W G P M T T I S O C _ L Y ] ` Y D N ` : ? g O ] F M \ k d N A d F O K G ] R H L A O N X @ Z K O @ A V > T X D Z U O T ] M ] H Y G H T S Y _ 9 G Y M Z Y X K O M G G O Z T M K H W G V M T C Q H L \ J H C 8 R Q ^ T = F B X H H D Q M R P < A N ` b R I U E V K E ] S T B Y S W K A M e H S I T E > B K Y G c Q Y K S J ^ F < G _ d q 6 I K J F Z O Q R M Q Z S 3 K T O W G @ K S _ R Z T V O M 4 K Z Y V E M ] j b X W R M I W > H S R R C A ` ] ^ Y E Q P T \ < B U M D F W Z Q P L B Z k K A [ O _ W A R N M U X S T N P V N R O F [ X J O U J H R D L G W E Z X M N Z B Z V O V H O I D ? L M J ^ T Q N J E 3 W _ Z [ Q C = W X P \ P Y F L Z Q L @ [ M D S Y C c < ^ Z W E M ^ K K ` E T E L J ? I A I T H E O P Q G F [ [ H V a A T c O D L L _ b c W S < N K S R A Q O S F K c S Z L L J V S I j g P ` R U L N C X D P ] C F W L T I ] X T O J M I X K Q X T N M Q R @ D : ` E F W @ J K Z Z S L V P J D C R Q Y ] Q X O E @ F P Q A a G T M M X T K M D b 8 a O I T = K H Q N R X G [ Z I F G K R Z S J < Z S F e M Q T \ J I R ^ W M N W \ S Q W J J M < E W c N 9 P N G R E @ N W _ O T N U N F T V T O L [ I K S M G D K V O a I S X U V ] ? L T Q ^ X L B D R S W @ M K D F Y G X ; J S N I T X L d K P A L j H G O N R ^ C X ; O X T D T I Z b ] H R [ I P H ; D S Z S Q P I X R [ W U Q S J G R F Y Z U H O O D > M E R Q X V ; W < K d T C M L X = R ] \ X E N L P V O K S G [ W Z P a L T 9 P K P Q U S @ Y @ Q F G I B Q I O [ T V J ] Z K W J C V G N F X ^ Z T > G V W ] \ U < k X I V E F [ V S S J ] ? f L Q Y O b M I F V ; H S L U L Z W L ] M S W E Z d ] V ? 5 A P R S S T = < M L J [ ` X N U Z U @ C Q W @ F @ M T I E N W U ? R D O E I S V _ = > N ] I J P M U J E I J I S ^ F L T : V G N O Y E [ : k g ~!  ~ ~ d ` T Q N W ? P F K _ P G Q W M E g S = Y P J Y ` T S < F M P ? P T C J N Y A ? E L R O H ] O ? N h T J Z T I X D : L W R D a W U e O A H L B E a H E Z G J J T Q S M F W W U I @ ; Z M G N ; Y V c V M O \ L L H Q @ W H g b! " # "~!l ~ i C O < P Q V J N P G L U N F 3 A Q P F M M X @ Z R P ` _ ] G N S N W e I L V Z L K ` N J G U H F T ] G R B J M ? L D I K L P K J E C ] O R Q S J b T T I 2 Q 5 J > O \ ^ G Q \ F I M ] L Q H O O N ] U O H G D > _ : P V ~" % '~&~# !  l D I Z J @ F M P O M k J G G ^ N [ V N M e J A B > O J \ I R B K N G R H J U \ < G ` C C ] E T K 8 ] O P \ P K W N O X _ W M K / @ X L Q Q K E f I B L ] e T A ^ \ > ` M K N T M T N T P Q V G L A M D S N \ O Y K E M _! "~' *1(~$>!J x G S L N Z N R H G _ Z L _ D W S F N \ L T E \ S W X K D ? M b A C M ` M S S W V W L \ G X L H P Y ^ C ` P S R J R T Z P B B O _ J < T \ C H V Y U S @ O O k [ O K R U P E V T U M P G L S S 4 P R T 5 D M T C J L M G g ~"1%~(W' #j!# q < V M Y D M G [ I J R Y D F Q ? Z F P E \ U U C E D m C Q K Q a I b ` N J E ^ W J \ M Y P V T V O T K N B Q L ? 9 L M M E Q K Y O e Q G a P < O > ] A P J Y S B f ? I G L O S d U Q I J D Q P N a U U M ? P [ K U G P M ~!("~$ #,!~ ~ \ _ Y G I K J Z Y S O ^ Q L b S B C S V O N = M N X c J K I Q S Z c Y G J U K P ? ^ Z Z R ] P U K S R U P S > P G ] @ I < = ] I M K A B E W X R X P g Y H R T ^ \ \ G M L N M Y N F @ : W I M T O U M H L _ W m H X ^ S ` G w! !$!  ~ p M H V R N M < J S I h 7 Z H W V T @ R G P S J Q K C L E N R O L S 7 Q h P A H U D I J B Z N J P M B Q Z [ Z E H T M X [ T Q @ c E \ G H P [ V G Z U d G W = @ > @ O O A K V Q Y J E _ R M Q I M ? X L O M K R U : J < M D L W g r U g U V H C A F D M P Z < [ b M a V U V M N \ I M T S \ N F L 8 6 \ L N N Y Z D R ] J E J H \ L ^ Z N S P W R I \ \ > G I N c Q N T H O Q Z K ; U P E \ \ c U R X ? Z W K I I > F C > Q A L F N I K a R X S U Y _ U L P [ @ R C 0 _ ] E O ^ L _ T K C K I Q Q E R G L U @ T e Q : = N W R F H O @ < C T M T j U I N J S C A R i U C D Z c N Q M _ ] N \ F c L C V Q Q T H F S T T L < H a O N D S P V C Z L < Q Q O J U Y K E R S B N N R I E S K W [ F E L C L \ Q W V P J B Z V G P L S ^ X P V 8 B J T P R S H : W W Y D H F \ [ V a P U e K ; Q L N = N W S L I G T X R P E N M N J S b Z X B U E T F E T T i R \ T Q G N V M d P ] Q d S W V G U O e Z _ R L M M L K Q U Y Y I X U [ 9 Q ? J V T R M P \ Q < X J S W B R R P P Z K = J G N _ M M P E L I e L X O J O Q D Y P R @ Q S e M H P _ O C X K Z R H @ C U U = T W W U L P W Y V I R I I D T [ J O ^ F Y P Q E 8 I N O L S Q Z S I S C F J F D S G 6 H J O F < J L L X W T = J U O A T F R P G H Q G J T F G I [ M Q S V Y 3 H F I G G > L F R E U e T O N I W E L Z O T D E R S K I Q S \ S N F V C P T K b Z M J L H D W G ] I M L S J T C U A R U I O H N B H I F Q Z / \ U K ^ L U S @ P ^ Z U O N G M T Y M H P ? C E R V I J M D P S M g S O T R \ M F K I Y > ] M E C J 8 X ^ E T 7 J J N N J P R A K J P I U G D ] N ; S O R ? R D B < D D L Y O L R ; T F D ` X W I Z P I D W Y M B H E A Z P E F @ H G W Y E J X H B I K Q N N Q F U I O D I ^ Y V L ] i Z a Z S R F F N G S = ? W F O \ F D H R M T Q R D N B U Q A G N K L G K X K V V Y ` H k M b O U H E U X [ L O Q D P H G F a A D Y F l < D \ ^ H Z P H B @ J N L a T Y > T O X T O Y E V S Z ] U I M ; N 8 E L R N F W ; C U B ; Y O A Q Q V T I [ T ^ X L P U X Z L U Z U K N J B O P ] c K < \ S L X L K K F H Z S T L N ] G J D R B E F M ; H S Z U W Q T W P V U g M H T O T M @ O L T G G I M Q G ` X H M W S O R Y Q F Q M ^ V N W E A P L W \ T H E M U ^ P E T T R W O R K M Y P F @ V S Q K U V R N @ ^ L J I U N c ] ? Q _ B S S [ C G _ ` E g O O O Q ? I ] S R G ` H P O < G _ W G K > M [ P j J K J W U \ C R W K R b E V W ^ H A @ W T 1 P L S Q ^ J C G O V _ C P D Q H ? ^ < T e D M O I Y P Z L N W F [ G G J D H C @ S D Q X W J G A L [ C M E E J L P ] H F Q > a 1 V \ J L W S ? P ? L Q R L V M L S M ^ H X W < ? G J X G E C W Q O U H T R S ] K I B E S X P I X L R T F Z O [ \ E X R 1 M N R 9 U W E S B e M R G V ] a M Q J I d N > 7 X S B M U _ H Y V P O J N O G = Q V P N [ W H ? P H T D X J M \ H W I R 8 D I O I I a : U D [ M J Y L B P I Y C [ ? N G ` Q Q L G V B T W R R I D O I Z Q S N 8 R R U J O I Y J T d S F E E V J G N ^ Q a X Q R U D W I > O e K Q T H J P L B Y J A K P K M \ \ S J I R b K O V Y C P U 5 I Q 8 B J V O U \ @ X L P I W F > Z Y S I C S \ K C T L T J J \ Z H V b J Y Q V F A _ M L B G V U > L N [ [ O V M S ? Q Q Z Y Y I @ c Y H Q W ^ S M ] Q C W F O U R N Q O H ^ R E P C K Y V J Q Y S S F U H L M X a [ Q M ? W T K N F E P M = Q [ H U n N Y N C W S V Q Q S U G J P G T O a Q P W Z R H J e J I S D E d N S C P ; V \ Q M Z N E O U C A O O ? R Y h = Y : H T > a L S I S L R J P H T K F P T L g A ` C S M A Q P o A U T H Q \ W = M J i Q T > R I H O R @ c 9 T K ] F S S S M Z C ^ E V e L N I N U S M a X W P k H M L _ K S @ P E P [ Q E R [ J g H G = B ] K P P M Q Q @ = L Z @ 9 K F O C V K N B C X Y I Q : Z F > M ] O Q P F K K N K : D R G I P K [ M S ? D Z U < L S Z X e U J C Z P N T L S V O Y A W M E ` R O L N W T Q J K K C Q W a R M I Z G W ` G N @ [ J E G S F C \ Y @ ` X B S @ V 8 _ ] H @ V N T U A Z F \ O c D O D 4 @ K O P G F R U G B N B > D 7 [ J D a N [ ^ V ` J J > W H S K P J U O P > _ T M [ ; J ] _ X O a P g A > ^ b u ~ ~ o H R W U R I S O e M W G : U P H W I = _ S L M M S ? _ 5 U O Q K A K L K U J T E D T U Y ? U ; ` D W I L L c O = = Y _ X U U M D d H R N T a P I V S ] R G W V Y Q D O J X S C C H ] @ J F B R T N _ U K k L ? J R T Q X _ A ^ ~!~"D"'!9 ~ \ c T ^ X _ a K R R A [ J O P Q C W K E N a F O < Y M E I Q O R L S < X K Q C T E Q 7 S M X J R N H T J U S N < F D L e = a I I T U S R M T > A B M K A O Y [ F M ^ Q U H _ i J K G D U \ D U K U K O F L J W S O J B N J ~" & )=(=$M!o U O O d F O Z T I ^ N > W N J L O [ f N ] U N P G \ P E I N R L R A T b G L p H N G X E V E ` V I M Q B 7 M G H O [ K G ] > \ W C U q K T Y R Z R C Q M ] 0 G [ @ P T U K < O Q > N C M M @ R C G c > Y ? ^ D W O N 1 J c!4$~-~5~3~)]"~ ~ ^ L O Q ] O M Y E U M J B I b O N V J \ O \ F D \ U W X I P K b V C Q S W P Q R X T d K F ] f M Q S Y Q F V P ^ [ C P L G O f Q R P I L B N U V N O F I N Y B F M _ W ] B O Q i > R [ I G ` M H M R L 9 _ H _ H Z [ \ g!k&~2 =e9~- $ !  ^ T O @ U G A @ W T 8 R O ` U = = Q L O L M Z N I M P Y W O W B H W ; r A \ W A D X S X X 4 ^ P C h Y K Y K @ 7 E D O D I O L P P I W Z [ Y U @ G J S E W G X D K Z E P V X Y Y H U C L L K 3 Z P C I P 9 U G O U S J \!2$~-H5 3*)n"~ ~ W ] I O J ` Q F N E C H ? Y D T B L ? A V K U @ _ a V P Z S L G U L N ^ L T U Y < O M @ I K W R L 5 O D < R V Y Q F R O = ` U H M H N @ W U R B C H K B ] O > V D e N Y W I g ? Q A E < P X B G J ? X T [ P G O g O Q k ~"S& (~( $9!p m S N P N P B b Z T I W > L V O Z C I J P Q O H @ K = V H Q X K P F J T Y Q ` V [ G F J X F S S ? P H c T M Q c ; S ` T P C K ? C _ B K A P V X N K T O Y Z J E ] W R T J ` ] K Q \ S L M L L S H G D @ C J H D M 7 O ] ^ h ~!~"L" !- ~ f O M T Q Y c Q Q G X V U @ \ S T I O S R a Q P O L I K f O F Q _ U N 3 R N F G T V < L O R H U L W K V F X Q S O A J V ] I C T N P F _ K 6 J K @ T B h ] I = G K W X S I E \ k n ` M ` S C G S Q [ Q > [ X P J O K G N A J R | ~ ~ q K R @ ` R W M Q G M R C 3 R ; R D G Q I 8 R B [ C K L P H O 9 N U Q X Q K M A Y U L U U N O Z S F ^ \ L U O ^ I N 1 O S Y L \ S G Y C \ S D I N f A < S R H \ M _ J E P T R t ~!!!  ~ s H E _ P E ] O ^ P X L V Y I ? J N D J K S M J R O X R Q J C T M Q ^ S I S P ` P U 9 I M W R L N ? O R R U E ] F K N I ? [ ^ V F C C E C e T P U R W I L S e Z L U A K Q V O T j R Q S F V H H S L M 7 Q P S Z J H U U _ X }! "~#~#v!~ ~ j ^ X F K V 9 H Q P _ V D R ] O T P C ^ E W K T e < f R S 7 F A J K = Z L P ] H M P T T Z K b ` ; P I O K Y ] U U E V N I V T [ F > N U U Y V T G R [ M ; P F L [ M O F W K M I Z \ Z N I E Q Z P K S P U a 4 N S H X K Z ~"F%~) '~$ !Y y E W M ^ U X I \ H P M e O 9 W I K R T > b P M N \ ? Q V T O b E M P P L X @ a V J J _ \ W H J Y O T _ S h S Z Q B A T ^ ^ E G F Y ] \ U ^ P e O H C J P Y Q C P T K ] Z P X Q Y \ Z U R S E ^ E c H M b Z N H M K O H ] ~"~'~+~*7%2!~ j O > = Z N ; K ^ L Q I ] I Q V I D O Q G E K P P G C ` T B K V F Y ^ P c F H T @ O E I J F H K k L Y C O ` \ G J K I K L J B M V L 5 M A Q L X L K N V W [ R F Q K L Z H W P A H O Q ; E L U U g K R I J C E Z K [ I Q ] ~",%~) '~$<!` h J J \ O V U Z E I S S K R Q X X P C J E Q N O X U l B X N 8 m Z = L N d Z U [ J L Q Y > K W I S V S A Z U U E V U J [ V K 9 W G G g W D I 7 C C T R S ` R M ] : L X F Y _ Y S M I \ Z L S F D U ? T d O ` T I R K \ J \ j! "~#~#k"  ~ h U G H I J A A Y Q = T P R L F S F U G T M N S c P M H V R ^ D N U 2 T _ ; R ` R D H b ? S O H D N H L U P N c O J E [ c T O R V E E ; J < S J X O F O M Y ` G D K C \ L R M [ F R R B R N N H V Q C G ^ Y F 4 M K ^ D N T u! ! !  ~ c E V ` M J E F ] ` S ` N ? N S Y H K T G G B B D Q V F P K [ F K G K R F = P O A F O G M @ T U S d C J c @ S V H U S H K K K A H ; \ @ N L Y T R K U \ R L R Y e M ; M W R U C P X R Q M K _ W L V _ T P D b O ` L B K A Y M M Z w m ] V W O V J L C \ O [ J = W \ M P T M K S V L W G C Q T L U Q Y [ \ O J Q Y P M T U U K [ I I T K W K W K T S F R X 6 N H Q o H G Q [ P Q B _ b 7 V T [ > T Z T A S E W T F \ I J ^ F K ] H I L P O \ H O [ \ D X L E O G E H S V O H [ K ] S ] H Y L I _ S O f L K K O Z Y K W B G C M N S [ = Z Q R D Z ^ L G O X 8 V J K Q U ^ G V D V F b U R E J W R F 9 ; A H H K E K W S I D E O R U = Y N U H Q X Q G P B P M 9 M W U M P [ T O M \ G N Q W T H I g 7 R I D C Q M B X T Z P J C U P I S E T D R Y 8 B N A L H R V @ Q ] ] K J X Q Q Z f R K H P O F R T Q K Z L N G E Y H > P C D M Z M Q S N I D U J R 6 T P 9 G S R P W F C J ^ N N T Z G D S c A K B R \ C T ] ] ] ] e [ M W D K G b G i ; 7 E I U M U V C N B G G Z U \ J M _ S G Z ] a U \ S G ` Q G V C 8 C L K D T ` [ U O = e 9 N G c R N H T K K ] c \ D E 8 N P Q Y H U V L X P E H O 2 J K [ U I U R P N L > g O O W K P B \ X = X @ J U O S 9 Y H O Q Y M M K T M V T T U J ` S = A S ; V g b 8 G Q G U K D Z D K K J T Q F I ` ? O X G I R N > Y N Q ` b [ F N C I A P L [ C H E K W R K > 7 Z 9 J F B Y D E O M R V U X O 9 H K ^ N U S 9 \ C V B M X S D @ B E M L L 5 8 J P > @ e V U P C _ ^ [ N L G = C V ; X Q T S Q M N ? S R F M R ^ ? C E B f V [ P 9 M S _ K E X T U ? L A ? J O : S N D N L K O g D Y W H D 6 h U H O O > I N K Z H F X F J V G Q N U M P [ Q G V O 6 J 9 E Q I ^ Q H V = C S F a b ? B I S E [ G H Q Q R K E Z W Z T M X T ] D G _ Z X G Y c 9 5 O D G Z P I X J @ M S N I P V J R U [ X ^ R R V ] I R I J W J P F ^ > C S Q 9 Y M Q M L ^ 9 W X U P P ^ P ] C k Y S T P E X D U _ H T S P ` S D D ] Q K ] ] K S G e M @ U P O T X _ Z A T L E E S H V G Q a _ G P V ` Z A \ W O I D : [ M L V M ? N V T U A O ? I P U C < Z ] L L ; @ d X R S _ C ; H F R A D U E I R G M O H I N W L Y P L I ^ \ [ I G H G Z R M \ 7 ? M Z K E A P U N T B L Z A a R Y > U h L E @ I U g W K N D Y T \ D 8 D O B L S M T T W @ G a V S D ] N L I M E T E Z 8 ; R P P I E S Q F U U N O @ : Q U R W W M L B K D O I 9 N N a @ S S I J Q J S L X 6 @ N H T R M @ H I b B A L S R K K L S R M V = E ` V H M X < P I P L O 6 6 B J F O T ] G M R O F C W K N E [ ? ^ D @ Q J I R G [ T N ^ R K E ] P E < N W W ^ L T ] \ H [ O : X G A = D W E M Y G L G Q ? D I ^ F Z 7 D J E V N 9 V ? N O @ L K F Q Y > Q R I R ` Q J Q ] M X O 9 I J U R S T I P Y L : R ] B S O [ K ] G W O T H C Q N < M U @ @ F O \ ` E W J 7 T L 1 X Z L Y A P X J O \ d P F Q h G T \ G H S Y _ K Q S A B M S b Y K R L O ; X P N X R ; > F K Z P U S C I J R E F ` [ S _ K T N K B V K Y W K c P K T N 7 Q C L _ ; H I Z \ X < X J [ S \ T h M G Y J U L J 6 I D b B G F O Q M G M I 4 S < > 8 R R V G T V O i O M U 9 P L B Y O R M ^ T D B O T L F _ G X I 9 N D Z X j R _ J S H E W R M M Q N A M _ W P P A _ P Y Q V > O W U Q Q = O I H > S S C M J T Z G L _ M M Z I Z P N d ^ Q I B L X b [ L Z S O S C D O S ` G E = P Q A M F A S J T D Q U J C @ M S P O H ^ L K 6 K G N O K e O Q X B = B D O S H U B < B L [ X G l E [ O S S ` U V \ T G = K K T M [ H k G I ] G L T L e G K F F G V I L Z D I Y L A E Q A P M E T S O J J V L D L U 9 V 9 R _ K Y E A O W F U K K Y L U M I I B 4 G E V @ N ? V I \ P O K \ E S T K H V P ; T R D M E U N X H B L ` a U ^ P X ] J L J D J a Q Q X X ? S R ; ^ J I O ^ _ J M H O X F Y _ X H B S Z > W ? X \ i K Q Q \ K N B O Q Y R O ] E R [ N U i J A Y D K I I U b J Z G Q T K B O ] R S V W [ Q M H X [ V Q M I L O ] O E [ S E L W U d N M R L P V T N N : e = X 5 a W K P N d R W N F O J O L E P U N \ K R C P U C I H X E a T R < J Q X L M I g G V S G \ J g I P < J T M Q G W C V N Y ^ O M M = C ^ L H E E U U P : I P O ; ` ? > M U E _ I T C E T K = K O T X M ] g C P X H C P X ] W K T Y U \ 9 R X R ] N N F [ ^ B L 6 O g Q Y ; < P m d g G ; \ U G W A J Q U L S S F F M Y U U m S 5 P W ? A J V M R K T I O @ 7 ? P H \ K Q X J X W P I C = U E ^ L G ] P _ = Z U N ] Q H I ` K 5 E L J E K P [ Q M c I 9 D F F V P M D L V a W Y : J J D A F T J T > C L Q = F C L ] H W P F Y U 2 ? S P Q R M _ M M C A R C M A W Y G P Q F N U L J S C T _ 9 U ] K _ Y X E O E N B O V N M Q D I P H K X H Q D Q @ Q D A Z = G F N > M H N ? Z : N P C O G Q I O 7 M T N T @ P M V P C A c b R F ^ N L [ N X X I L \ A M P R l ] M ` N L S @ b Z J P B ] Y J Q b A E b O Y > R K K Y P ^ @ M U I Q Z I P N ^ [ Z V L W U D C k M N I c D N H B O R g E P N V L Z V V S _ Q Y ? M U V X ` i 9 K S M F _ P E J E _ R \ C U L J O U C ; R b P T Q ] Y ] N F c E I Q A 3 U D ` R N J X I N P \ J c O R Q T E C K S A T L U O Y M U M ? ^ O L [ M V X ^ B I E W 5 Q M [ S N H R G H K O M L I \ S N S K F M = f S R [ c I M Z Q G K F I N @ O E F K Y V P B O _ J Q X M I V G b S X ? R - ` G I K Q F O U O I Z ] V Q L \ I Y R \ O J T R M Z T < K O G P B L ] E K S X I J T X d a S I O V K = M L Y U B M c H K R W A G D I L O Q W F W [ Q L S G L A F R F D [ T X T U = P S Z N e a @ J Q Y I ] [ [ ^ G C K M B \ I Q P A V O M L Z G b ] L V W [ L S [ b K Q M L K U D ^ U I F L N C W Y F G M B _ P Y V H Q P [ Z G Q O Q T ^ K U R S U Y Z M K T Z W K W : G Y T G K Q 9 N D G N I F H ` S D Z V M N G @ T F T U f Q Z P F P E Q K R _ > E J I H G @ G S N M I S Z J W n I V G H S X L L P M U O M P N H M G U _ X J 9 V < N O N D \ H = F R Y Q L 9 @ V T C B X X P H @ T G F Y W T K U K K T L Q O ? \ Q ? Q N L M X K W T ; Z M K V I Q Q G F F O T ? S F W N J ^ J B O L L V N Q I R R Q c O M a ] O F F Q ] G B Y V L _ E @ b T V K I M P R R b L N Y N Y R W F X B P X 4 _ J O Q O P J L _ H E M > ^ N F Q \ N H W T \ V X ? W K K R X = O E O D U R P ^ > R N H T O U V R I [ G D Q C T F X X D ? \ ; R V L N b [ R 8 _ _ F M N g L S [ N X T a U \ S F W I N O M \ [ X N Q M Q R V Q F S M O O O O Z X 9 U W K Z Z S N H W Q X c ^ K I Z X \ P P T R < G U W Y K X c B Z V X L > L ` Y = L @ E I R P J ] R J S V ? X K V V W I L Q N W I \ Q Q R J M W A S S Y T F K R _ T Z _ U L L P X C [ J M ^ @ O N J L G W C Q K B S X J K D F Q I O Q J G W W R P Z O T C d O P F [ T K N N V R K = ^ V O ? G F F I L S G X G H g G \ G ` = [ M T Z T O H Q A F K O [ W L M C H G A W I V M Q [ X \ I F V S B Q f P G R H A Z M \ O @ J ] L W ^ O U O M d [ c K G Y Q Z I H W O L \ ^ Q L \ H J T G Y P S Z U D T P C X D D M > R e H K Z I N = V N F D G C M S b ` M T a I N G b I S O X Q G e X Y _ ^ U > T = _ = Q Y k H N T : _ L T R 9 U J H M g N [ F L K b Y 8 M B D A Y W b R Y P C C ` ^ D S I e Q ? H P O M K D L \ X O F ] Q O M N ` M E ^ W R A ^ N V X U N O : E S ] H G U S J c F < D D B U ] T H Z I H b S P [ O / D I U X L _ K R T T O d \ d R P I ^ J N M B I H M i ? F Y b J M ; I L U I Q U Q @ L ` _ H V F N Y M e V T K W B Q N C P _ < R I b ` N 6 X P W ? D > I K R P < D W P L Q R L P S V S = K K \ N J @ O I X Y V ? ? I b R ] X @ E R U D D B : ] W P V F I L N K U Y ` T H ? I ] A S H M S P S F H C A X ? T F X H T I > [ G J H @ W [ O E C R Z K / V I ? U ` B J T [ S H V N G R ] G T T H \ Z O 2 I D W I H ` F O M G @ = U W H [ Y E U M L [ N P O M X 6 N N T U S U T R K V E X b D 7 P P h G R K H F M Z _ L H U S W A W I [ M c U M V T S V M K \ : N M V H P S D J P K R N D c V E M W P V ? T K G R X [ N I B E A V J K E L ? E Z F S Z T N M O ^ S A d N R Q J ^ R e O W I Z Y \ R X I S A T b W K Q E F M L R X P I P ? i T O Y M L [ H F E J _ A L X _ J b F P ; 8 E S = M L P < K Q M ^ L 9 R D S U Z S R S I N C Z J I [ V > B K E X P I M Q J N V L R V P G T U B L F I b O W M @ R 9 W Z @ D E X L R R N N T R ; ^ I U T e Q H K O C S L F Z J Y Q S I K \ B F N N K 0 K C D O ; G E N O C X N H R C M D e H K W _ P @ O E G E K S H @ G 6 U \ B Q K ? : W : W P \ V Z K R R H 3 M l U F _ Y [ Z Q Y S V S Q U A M L P \ A e V C > Y M _ I X O a Z U P F V X ? \ D K b N / A H C M G C K X X @ G [ > K _ S \ X N M G P G a P G U @ U @ V Z N G O O T J R K B D V W O I F V C S D W W S X Y F A K B f R W K V W L V V E K ` V Q Q W K T I Z ] T \ G Y O Q T Q G I G ] L L > I Y J F D K B K T Z U D V ^ Q H Y V ^ ] ^ J C N L L N A L [ ] Z f F W H A ` N J M 4 A K A D Y N L a A M a a W ` J : A X J W ^ g R V T B a a J Z K N _ A P X ^ 4 G _ a [ ` ] L Y D K O d P U U R M E E I W L c = Q G = L L J N Z Q _ d W E \ O \ N M J N V _ \ S F W Z P V c O L Z 4 M X Y T E E X @ T = K W W Y a K U G C U N i Q I X U < N L 9 L I X J ] U U K F ] W G b ] H O N C b _ L ? G Q P J O p E L P U D I C = ] U K S N Y Q V U Y I F ? G D A ? P Q T Z N [ Z a I M U H N C I S S J F L X T V K @ E J O Z ^ M L f T _ e E Q F M \ W F W Z K [ < 9 ^ a S [ M Y J G C R Q D a E G B H U > ^ F > X A Z P T D Q O M T C M R V N C D b B ^ K B B ] X J O Q P M S P S W K V O L Y M S Q L _ @ W P F > j