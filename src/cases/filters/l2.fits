SIMPLE  =                    T                                                  BITPIX  =                   16                                                  NAXIS   =                    2                                                  NAXIS1  =                   96                                                  NAXIS2  =                   72                                                  EXPTIME =                   60                                                  DATE-OBS= '2027-01-06T21:01:05'                                                 FILTER  =                  'L'                                                  END                                                                                                                                                                                                                                                                                                                                                                                                                                                                                                                                                                                                                                                                                                                                                                                                                                                                                                                                                                                                                                                                                                                                                                                                                                                                                                                                                                                                                                                                                                                                                                                                                                                                                                                                                                                                                                                                                                                                                                                                                                                                                                                                                                                                                                                                                                                              A [ P S H I H U @ M P J C X 9 W Y d ` T H G P W R V H I U X M T A P X > G = U P P W a P [ G G _ J X O E 9 B I U G J X F E M [ V M P : L Q C P \ H U M C L R @ V R I J S W ? P E D Z P I U O D M M M R O Q [ \ U a = J c M N P P ^ A [ Z J [ F L I e L J R V S G _ ] P [ P D O 6 Z M F E K K = C O J X V Z K A V Z K R M M T D L V Z U P L ` O N M Z [ U L O J K I ] Y V E \ [ Q [ X O O R M I G N P X X C U > T M > U [ K D N Q P X N A : I R P O N X U D G D [ @ ? N L Q E M Q Q E W W f H N O S L S M I Q X W U M I ] N K E G P \ g f ? D ^ W U R \ A X I I I ` L M b U 7 Z R @ _ T I Z D O @ a P [ : D V G S P Q D < _ S n Z O X P O B 9 ] O 7 ? W \ S W R I B _ ` Q U P A Y Q F _ P P R K F K H N G P M J N O T J O S E G J = S P j C I K K b U X L ? K S E T E G W O S Y P N F Z F S [ J G E G ^ f _ L H N S I Z ^ ` P Q R P Z G _ D ^ O R F R O B P h D T @ P A p \ C X F P T J F F \ O N L O P = Q G O a H P E H O R L N D J E J G T H W W V K F I U Y D _ E O Q T R O F H W W : Q W W H I M O N O B Q C J S K N V W _ K U T V O E T Y Y Q ? C R Q I K i E J T W P R Q [ B _ U R L P G E O c H E H A U ? R P F \ Z b N Z Q G A R K ? ` ] E M Y Z > H Z X X Q ^ R Z U L M J L B K V L J J E Y F = K A L P I T R = K 8 A L ] S = S b D E J ; A E Y O D A U S S M I W Q @ D N ^ C M = ^ Y Q C F ^ P O P S H Q _ \ S S O D K F V O [ U = Q E Y D J ? H B U G N _ X U b F R F P R V K K b A W N U B d K L P A T O a O H m C [ J O E T A a i e Q X E R l F O G O G V W G J R T U N K c M M F N G P N A B E M B S P _ T G R N e X ^ C K F \ ? V T O L ` P U N ^ M ^ O R ? D _ R J J P M C E P M M ; H E Y W B \ A @ T Q L W ] L E ] O B Z Q P Q > J ? H S O P X N G P D [ I P E P Q V M ] W Q L G M [ V T U Z @ _ O S U F V N X ; I ] K S a J E Q : R B b E V N Z @ T Q Q b l D b Y F N M Z T O O C ? N T F M ^ M J F T Z K O X ^ E J H I H b U G Q Q R W L R Y N G N F G J K Q T D K g C Q c [ C R ; F W \ H < O U n A S K \ W R S b \ N R P R T e V Z I M S S S U \ E L Q @ K T L E L P N B N P T R S T U < G K Y L > X C X O H M C R B F A O W M V T D R N I N P ] J M = ^ F V F P D C O T K 2 \ V Z G h U R N O k G N L I T J H C > L H = Z ] W < N X @ V V S ] E W S L V \ N I Q P O M ` R X M Q B _ M P 5 T N Q @ I M Q G H R E H U T R D I \ W G I S E W O ` F H P P Y I Z A [ R Y N Y ? R ] L C [ P W D \ X G Q f ; M C Q I ] H e K T b L V N s ~ Y ` ] T E E G d C [ H G E S ? N b Y U T T \ I J R E N A U R H \ O T P D R @ Q \ M Y X : G f J ^ S Q D O H A U O R U G d G W F O I U Y P ^ ] \ L Q K Q _ G R J I Z V ] N Q P V T I P e Y Z ~!)!~!7 ~ } O L N C S L \ V a K K _ N L U \ @ Z W X J T < H c N O O H N O N L O R u q m V ^ P R Q X O [ S T W I K T W [ J O J ; R A > D \ S M A g B C M L 7 M \ @ F O X Y Z K K X d > > G ] R ~!~$ %R$ "  ~ U J M J A W 5 X T \ I E K K G N U J E P S N N X M M E L Q S A S c p ~!Z!~!V ~ u T K O F N Q ^ N F K V = O A ? G J K O T K \ I A H S N V S R Y [ ` H Q W M G J W [ D N C Q I b \ U! $ )!,E(~#~!* Z U M G i O V I W Z Q J R L C N O O S F A ? R X X C L U A ` [ S a ~"'% &q% "? ~ j V U W X I M F Z H N ] T U I K ` R D N Y > L O U H S T P O S T N a X O Q Q N ] @ J B Q G T O P {!m%*+~0!, %=!~ ~ [ @ H @ [ Z F L I U Q U H F I Z J P E ^ O F G V c I S [ X M R h!Q% +=/ + % !E m P M ` W W \ L Y X B V R D = G P Q T O ] R O N O E B V N U M G < V Y O N H C H < E = P \ @ M D a! $ ) +~) $ !. k X T Q X V U < M S C > D K T K W U O C T Q 3 L \ ` 8 Q C H M U ~!~&{/ 4 / &~!~ ~ E ? > M H V D S I N N S R E V X ^ T W N G x x p a U I = L c N j L U ] W @ K F W L Y a K I f K ` ~!~$ %I$ !~ ~ I S b O P c C E P N ` V G _ 8 F _ 5 L C D \ K F Y Q r J @ < Y I o!g$}+b/ + $~!b [ e \ = Q P F N ] G G N R C N Y N I b X ~! !~" !~!  ~ Y L W N R M b K U L R R M ^ K \ W M I a R G d ~!*!e!  ~ K P C G H K W H F E L ` N M ; ^ a X Z I T [ M R R = T Y V Q K > K W ~"!$~&J$~"  ~ Y M Q I ? Q E ? R a e L ? L X C J S K ` ~"~&N(+&M"~!  ` < K U Q K = Q c R T Q L J K S R ` V N X = Y ^ m v f j O B F \ M ^ ? A H S O E D Q ] Z @ E U I W ] : C V M S ? ] ; = R K S w! !4!~!s ~ _ S K O O Y P D U ^ R N Z R L W T V Q j l!~&B.r3 .c&>!~ ~ C T W N R 4 T V J O e W X J P X Y N L S X L T W F _ H R X 6 9 T D S L X T H A L A J 5 Z e V R V ^ 4 V H b J E D > E L R a @ ^ i t l X ^ ? Q 9 Z H C D L i ^ Q I O N H S h K S ~" ( 3 :Z3w(R"# ~ V M = I R X L Q > W M P I L C 8 R ` L F [ T C < V b H M D D S [ V Y F N N k > ` [ O N L K N L Q J V O J L Z Y , V R C O L L O I O U G Z K K X < J C Y X X U P W V R I X W O L ~!~& .t2~.x&T!~ y R \ K g M Q [ M V P O D U R D T K A C O C S M W [ N 6 W V Q P [ L B t S H N O N W U b S \ J R T 7 Y J ] N ] W A 4 \ L S N G 7 T G [ N U ^ J T ? Y F X ; e Y T V \ U P H J _ P Z! "~& (^%~"~!  ^ L W M H X V S c G S Q L ? D L O _ H O U N ^ Y W G N J O X W U g P I R X @ E T W P K T P O 0 ; Y X H J S J O Y P T L N > > U V O E H L T O S S b N P H J d X G N X W O V N G J K j! !~"%!~!  t M O N P G Z K J N O : H K D @ ^ L O ; P X B V ? E L N L N H c X G D ] U R N [ L Q C X [ I ^ T Q S Z P S U W K Z M I F P Y ? 5 ] L K ? T P _ M J _ ] \ P I Q X O U G P D b : L Y Z M U m t ~ Z N _ C L F K P R C Y I a G 8 ^ S [ O C B T S @ V < W K e B W O E S I C N J ^ Q _ C L \ [ 2 N M Q L J E Q K M M A N O S J ] < Z V c F O H ? N I J O ] Q D C T ^ e O E N O J H H L C Y Q H L I M D E F a @ F I [ \ ; W U S S U \ _ M K ? D F c ; V U T E c M O Q L G Y J U S L X 6 d X V P L D D R H E L F Z b W ` Q S D M N T X > I O ? E ] R P \ 9 I E L I M Q K 7 ] P L G O F = c P W > F \ A ` G I W = M N D C H i U \ L T G c C : R S ^ S Y J J Y B N ^ ] _ C [ X G X Y O F > I A ^ P W D 5 R C W F V A F W P R Y e W G N O X Y g P K F p ^ U U ^ R ? L U G K N H [ [ _ L J H . O J H E G \ K F X I T P X M M M j F Q Q M S > c \ O K W Q Q M : O L \ X k S I Q H [ K L U E X F M 8 M W @ P [ J O Q @ G ? @ U X S d G ^ I O b Q ? J l ^ S G L f ? B G L O R K L E X P S E P : < T M K B Q L T B H N V L [ U P P M J H R Q M H P N R M Z X X ] J W R O E T M P P B L K X R O < Q = B R I M W O > U ^ C V > U > e W Q [ H Q D d T H g I M _ g B U W @ U N ? W I K S J X K M I @ U G L p _ V ] 9 a ] M i L U P \ K L U M D @ ; F S M N E I K E G H P V T Z K D M M a N W G Z V S ; M V G F G Q W S V G I [ F N V L 9 B V M Q G ; O Z E F U ~ M U J H M H Q M O X ] H N P O K X U O H Y I Y I Q O B [ K E K M M [ K [ X M I L O L T T J ? W = 9 L O N G N 7 @ Q M H J U M J V [ O _ U O ? R 9 ^ Q E W E R T R Q O Y U [ B B N Q C M I J I ` I R Y Z K O J K S K M : 8 Y < U V Q N o Q T L P Q [ K T > U f G R J J Z N _ P L P R > P K B U O Z P B L B E R W K N E > a T 6 K I W J E J a G I Y k M H W X Y W F A K J S = C L E @ J I B R N I Q ] Q W ; M J G @ V E O X ^ M F B U M E K W O U Y W b _ W S ] M I c Z D K 5 K [ R X @ K H I N \ ] Q R W T P O Z a 8 8 _ P N O K K P C O H D P V R D ] F K J ? L h Q W M R H K U P Q I P O E M > ? : ; H T Y \ H J i E S O W U K Y ? E S O W S G D \ b _ L T W a A T P O V < P Q P M K L H F X Y R S V I G H @ 5 D N R P _ _ C N Q [ F U B [ [ K M b N H L J L B O 6 V P E N N K D W S N Q P L C @ N \ N \ B @ ^ K f ` C U F R ^ N M U O X S ] U 5 > ^ R X \ @ [ [ D I F B S Y H G S F O G J U Q X I D L C : < U N b E J V E J O F G b B D ` D T K V V K \ R F _ N J Z Q M U N M O @ ] N L Q M T L e Z I Q K Q W I P O T a ^ Z c C J ` T J F J F _ M Z W J H Q C D J V B H Q E 5 Z F [ S m @ O J Y F ] B M O X S P N H I B S L U T X R O Q K Q W S F a W Q C S H ] L 8 6 A O P Y P O G M D S [ Z a B a X P J N [ O N T O J P B N ] J Z Z \ S R M V T ] B D J G a G B [ L P \ X R Q 8 P Y X L L _ c h X 4 H A H W D R ^ M d S Q P M E N \ J N E S c R B T S L 4 C Q S ^ P K E N [ M H : K A N S H P G D I P N L f M T O L C ; I J Z C O X B b N \ I U [ H D H Z F N 6 Y I O A < _ Y N I K M A I T L ] C L J P L M K _ E N Z D L I F F J M P ] L L M F V V H : Z R G @ I J f J ` R Q N M V c U U E C N _ P I b P J F N T S G a > I V U T D 4 E E D B S M b Y B V L M N b U O J E K O C P F U N O j D \ J Q H P R Y L N R V @ K R I R P J ` E V _ ] B g U M ` a S _ N Q P a P V R E \ K V * O D ; C S N U < b V M @ J G O [ R U T N J H D X D Q @ W f V M 7 R T U T H : Z P N > P S M R [ T Q _ O A g ? P < C b E O U R X T N X W H D P N G a P \ I X R Q S X X K 9 A A ] A A T J E Q O ] K P N K F 9 P F G F A Y O D N O : V V R U ] a N W K C R M T N P Y O U P a V I Z U < H S Y L F S W P ? G = F C K O G W X ` ] g J @ S [ T ? D O U I ] X \ ; S b O D G G F V < R G Q I b Y L O H L H G L T T B 8 H G ` Y Y R A D H F ` J W ^ I H J Z C m O C Q V ] K F V P A b J X M > K K \ ` N X _ A S J A O < M R \ P ~! !s!  ~ a J ^ 8 V [ [ G W T ? K Z T F C ` M K N P ] T V O S Y B O Y X N ^ Q L = I N > X S E M N Q W W N C S [ _ W Q > h K Q U O L Q Y T B E Q S J B I ; Q Q H K D a H \ Q 9 @ N N W N L ^ g! "~&[(~&i# !  r P @ H X c I ^ D : _ P K E G N N 8 ? R F O R ? N N U Z T V L L ^ C N F V J P T X A \ X ^ N G S L G H Y ] V O A F U X L L T ] _ D U G [ U I O S F M _ A ] T N H O L D ? D Q O T ~# , ;?D=;^+_"~ ~ Y J O V V _ I V M 9 B K V O G C F S B ` R K ? K ? H Q G \ E O J J M @ R B N P K N e ] M Y J W f V N K X U B Z f Z G [ J Z > T P ? N e B P > T H 5 A U O O J b C O ] N ^ V L U! &_;wb~x a :E&~!  l L N [ N A E I E Q K W T S O B D I W I M Y M [ O Y V 9 K h ? V O P Y H G C Q a ~! !E!  ~ c [ Q > C H C 7 Z L F V V H R R S N a I A R J L ? B G Y G C P K J O J h > R Q O D e!](^D#w~}~w D~(p!Z ] T C V G Y J J = B G C N R O ; N X H U V J d Z C L N V G [ W D T M C N S K Z ~![# $ # !~ ~ T [ ] R \ U \ U R ` I G W K J T F B T E J X W B I A a U Q G K P N D ? H ] Y W [ g! &~; a~w~a+;=&~!  b Y C D H W X G K O R D Q I [ K J M Z H H O G L A V G Q S I R G Q W K U O O `! # &~)(' # !  i Z N _ U L M O P R B O P J @ M W U V U ` L S \ W R ` \ N E T K Z P Y I R F B R _ ~"~+k;~D ;a+~"~ ~ \ V T N [ O S X O F O K a I U N R V G a Z N P I G P L J X J B M ? R R _ F M t! $ ) ,1)T$ !  c ] K R a I R D I X M \ \ Z B J _ J J ] [ l ~ x W A H S ? X P V F [ 8 Z L R Z X V \! # &~(~&h# !  ^ S 7 8 Y Z _ N B U N Y L I T U [ H \ J O ? Z U U J B E ] F R Y 9 R R T N ^ S \! # ' ) ' # !  k N S W B = \ R K R F X P A ^ _ D Q X W ~! !  ~ ~ ^ S M G M = T F S ` = P N \ ] U L l ~! !7!  ~ q S L U G A V K _ M T Z N H Q T G M \ \ C < V J I ^ Z O V Q G Y L G I E H F O G Q p!t# #~#!!u ~ Q A J a I : J N C W ^ M T J S Z f H L q! !~" !~ ~ ~ H E J H Y M I [ W a I C C I K R C X ` R ^ T P S ; F O U K b F L > V L [ A Q J b Y F O H G N H V T \ W S C B S U H S U U D U I r ~! ! !  ~ Z B Q S M Z B 7 d W C K R Z > N V a I Y ~! """~" !  ~ b / ] L Q H > K H _ J O V X W O H K ^ _ R J L L C G T C > R H I E E M J N g H K L C W ` F B b I M I G H W G ` W T _ P K J P J V b p h ` b T \ L \ U Z W B N C V ` S U D Y B U C Q ]! !~"*!~!  ~ L = M L M O a ` H M B V V V V Q K Q O C X : Y V U K _ U W C W I O H : J C S E U L H Q M V I Q U ` Q L Z V S N K G R S O T R S L < L H < T P L \ Y S S F N N = Q E G L g M C [ O E X p ~! !  ~ a Q ` S W \ Z L R Y @ N T U J Q V Q S C J _ M I G J T b P P T C H ^ J M H Y > Z M K Y U M S Q F R T U F S ^ _ \ Q Q S F 8 Q X J F F O O > A C L D c R b F 8 N F X V J U G S R H A Y I N a ~ y ^ O R E P h H W Q P [ G W X K O T T J > f T J O O R W ^ B U W B e @ F R N f E O j O O I \ S H F K X T J Z K ` W @ I S Z J Z H : O K K Q X H J ^ Z M R N D \ K J L X < F b M ? Z V I N V L P Z ] \ ] W U ` ^ U 8 K K J W V F E @ F C R K N A H G P F ? C M O _ > > ] S O V P D S J X W W G b G U \ \ c b C T L Y E V H < W V K d Q Z R W I K I Y K W N U E M @ O K K W A _ L > V S U Q I N S 8 O ^ M N D P I Q N J V Y _ P = ^ U P P F F 9 P X D F S \ U I T N f I H 0 L a G f R M V K _ X E O H B D [ W ; R N [ E < A F X A H \ ] U C L B ` [ ` T U < P L V l _ X Q D T L S \ G V d H N ; L a = G f T K 9 Y O L L Q X _ 8 D 6 = 4 Q Z S ^ U G B D Q Z V Y P N Q N N K N L K X J : E S R V J ; D L K I ` @ ^ _ T E @ I U P Q X Q Q @ S G _ G V R S T C K D K L \ [ c e ` > d Q H V M > ` N A S G K Y K L P N J T W _ Q k [ ] P H X W N R ` N d Y a L U G Q P b X O P e S G T I R H < O G Q Y N Q X H F \ B N A F Y D [ N J T L R A M J O K F E S Q P O T @ ] R U P a A G S V H I M e B C R K S L N _ R U U H H E W D E B ^ b Q X S H O Q H R [ M M F H P O ] 4 = S N V D _ T Q K M Y R 7 W ^ L W K K D Z F Y \ D X @ P M 4 X I X D T L U S 7 R S ^ Z J ^ L Z G R B M S F Y T ] Q O P ? \ ; ? S V S N K T > G R K f S [ N ; V P O M S _ I e C B N A W L H O N P E J K N C D P M P I I U N N Q \ Z \ F = H a W M T K H H F P P G D I L ] [ _ O @ K J R ` V U M L R ? D X P O < T P S O H I G Q N e Z L ? P F V L E R K a J ] > < W ` E Z Q ` ^ K D X ` \ F I c @ L 9 @ S T F P I X K M K J U T I K T 6 = P B R T T \ ] E N R W T R R O ] G A Y D L H M E K _ M b I R ? D Z T G T G Y H \ I Q ^ C J P O Z > [ G X Q X O ^ I V Y E [ Y Z G I M ^ Q W > U L M ? E Q Y U 4 X V F L P T E D U R K @ I ? ] O M \ K X e I S ] L R M N K O K X T K G R > I K Z j N I ^ ^ T K Q M R A S U O V Q [ S F G L G J c H \ A X B N ^ K N K T \ G K W U J l P P B [ R D = d L X [ M > T P V R J Y K J > I L V D Q R D V K K ` T J P U J X B R R Q M T ] [ [ : J Q O J Z K H E \ B S Y I F S H Z O [ E G ] N R R P E T U R A R C b L N L : X K L ] H U H S < S E Q O K D ] N O O K V 2 D N F @ G O ` U P K O K H ] T R c N L R M B U X ` O > V Q D J E O ] R Q R B N Q F H j > ^ J H H X Z d I N Y ; D Q S S V ^ P > G [ Q K a Y 8 R [ U F S M < E B L P R Y K V @ X V A A b g D O X Y ? A Y ] M X U X I M J N W H J G I Q [ T X L U N H E O M T S Y T F P Q 9 L a [ J I C 8 W U b I I H C T V Y L V \ I Q F L ; O V F T X L R W E O b C S I M O Q _ M X W I @ D 7 L a I U O T A J ^ 2 X Z X ? O N N F O R [ I Y I T B S E V P c H U B ` H Y M H I _ L R T < Y Q F ] P ^ M I I Q L M S E Y D ` R W c C a Y Y \ M R L M F \ \ ] B K F O M N a L Z N R S F R X U C C E ` [ K R Y J W P E c N W E X X T ` @ O K R X R I S ] P Y G K W = U S K M < b ? N K Z ^ : V O J E L [ P H = C A T S b I ] K R U S S j M F Z S Q G A b Y D T h P U E [ O R R R O E J B U V > B S O O S U O E L R L M \ C L ? S X X D K W Q Q Q S K R U I N J F U P F R S N S O Y C U W E X : T L E Z K d L V : b S M F ] J R M T \ Z L U H Q \ L M O _ W I H Q B K a H M M L M [ [ S _ L C c U G O S U B \ \ ] M H = 1 P F P H [ Z J L O Q Q S M Y b Z F A 9 i I J W Q ; D R K a R T B O S F O H U o L < L ^ E O L L S U H I P ` F Q T T J P U K Z e F I a \ W J S S S ; L Z U X L J D A O K R V H ^ G C Q J G _ A E R K T ] J