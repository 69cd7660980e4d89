SIMPLE  =                    T                                                  BITPIX  =                   16                                                  NAXIS   =                    2                                                  NAXIS1  =                   96                                                  NAXIS2  =                   72                                                  EXPTIME =                  600                                                  DATE-OBS= '2027-01-07T00:20:06'                                                 END                                                                                                                                                                                                                                                                                                                                                                                                                                                                                                                                                                                                                                                                                                                                                                                                                                                                                                                                                                                                                                                                                                                                                                                                                                                                                                                                                                                                                                                                                                                                                                                                                                                                                                                                                                                                                                                                                                                                                                                                                                                                                                                                                                                                                                                                                                                                                                                                              M > S < 8 e 3 a ; @ 5 M N _ Y b H R F B 9 Q ] C D [ d Q ^ \ [ G N I J S C M W P : T Q h d m < a d U J f v F 7 ` N p G S G q T G G N ] D T S @ T E U d L a ; F U M O H 5 : M P J ^ V M K U 6 F ` Z D P R W G P ? [ X A N K M D J a 9 U > ` t C _ S D _ @ I f F C X ; I B Q D 8 T C K @ H U U U c B u J ^ _ F W M > A G p i a < < T X Z < E F A e I G F P Q L b p P 0 E U e 3 T 2 p M Z 5 U O a E C : Q V K I = [ : A Y L > E ` ^   Y x O Y R N _ C G - < ] R C N E X O \ ~ ^ E Y C M B B h \ Q E G \ @ ` m ^ 2 E K : N F B : Y A # G D J @ ` > V S ^ > R Q S ^ H m e W Y W A E O a C J v W K _ Z U I o B ; X S E Z R C B O @ T 6 W P U 0 N A W J N I M H Z 7 ] H * O U c I B B g X Z E : M \ 3 U O R U Z D = G I V _ _ F Z g 6 s I S O G B F ( W d X J X a R P V B G X b P T > F T _ I Q J E A Z I T [ b b I D S h E < R j I Y E I j _ V < c 2 r h G X g d [ V E Z _ c N I g L [ W 3 b ? J M Q 8 Q I Y H S ] E ` E - B O K W Y : b P ` P D O X a g M I Z K W V b I f M g Q < S 2 % F _ j C _ ` Z 9 B V O R ` H \ ] N / A S F = < ; P O g H J T Y e @ R M ? 2 E Q Q C V @ K K V 4 L S H N L Q K V ] N I L \ : A M c b 1 j < a X [ R N \ K W 9 : > B F ^ d _ P 4 \ K S e H < ? _ W [ = > Q ` Y J R O Y G ? C P W Q j Y Q A V h L L M M I O L p 2 U p _ N ` F Q R E I 2 T 8 d W P H M C 2 O K [ ^ < 8 I F c D ` F Q h W a E 6 S [ T 1 U P R \ P N [ C Y g E 8 < G Y . A ] F S M e 3 O G C N a O C x U Q F e > M L T N m \ U D \ S O \ I e v Z O L e E Z o T G > O / ; 8 V S m 5 _ H D 2 _ T @ R M H S D 7 O J Q Z @ 7 ] [ I Z P i C Y A ? 6 H H S = A D @ s U G I B 8 v I C ? J P Z V J I H S O ? Y K U @ 1 E : K K 0 L Q W D E N T N L N F C Q T n ] O ? ; R Y A ` ? S 3 u L I U D < g 4 Y R _ K R \ ? [ Q ? R K V F X < T E ? Z 9 4 _ h Z _ a M F E @ ] Y U [ N I H ` f X S a X L G W G X N _ Z J ~ S H Z N S b Z A \ ` Y e V W W N J G Q G \ C \ H ' P ] R E j b 8 = H @ > I B ` 2 X L h V = I ` A ] G W P X 8 @ 5 M S O ] D \ g P B P ? c V J V g ] 8 8 R 9 I ` d = a Y Z N K T T M ; E E F W = V P f G H K S h a 4 ? W ; [ R M > 5 d K Z P [ X S 5 ` G < J E f ] N B [ D A - 9 I K N T P E N K E D : C R F d I L @ I ` D V _ r Q < Y [ ~ i F x N [ K D U ` W O K F L H C ^ > B K M c Y U I [ P I e ] @ i Q C P ^ G P V C E = M N ` d p c ` : K X M [ F 2 b P [ Q V @ W \ F S \ O - C @ 8 C i o > P e R [ R a 4 O ] U K Z < X R J Z [ s I Q I f N a < ~ ~ ~ D Z f J N \ [ > > q ? L V E K 9 O N L Z ` ? G d I L S B Y Y R ^ < D s! !;!  ~ w D < G > M O ` [ 7 S n F O ? 4 F ? V Y L R S K B J N Y O H H X ^ Q ] C @ L N N N : ] V D J X G G A F K p!B# $~#C!h f F ; \ U V _ = @ Y J @ e I X H c A > Q L B U @ g T V O J D ^ . ^!~$~( &~"~ ~ P J F 4 0 = N G c N L d O ; ` 3 L ? \ 4 P H L = O ? @ = k f F > N N \ Q A N F E Y Q T p V [ I I : < \! #~, 2 -~% !  T W R \ @ G N H Q 7 J H P @ J I H ] Q B J U W ] ^ F X D H Q h ~$~/s:<5v(b!~ n 4 [ @ ] I ] Y P J ^ F i V F [ ~ _ K R Z V T O = _ L ] @ N Z X \ T 4 C I f Q U 4 : = I h ? Y R E C j!G' 7SDI; )U!~ K a C ] 6 R O F I 9 U V i b ^ S = G V ? J @ \ a Y 7 K b A G w! ' 9wK B ,~"S ~ C m : g V & D c D > ` _ V 9 d E N L K Z P 9 W U H l R L J n b O l R c i [ : ` D ? Y S M Y P < J N S! &~5~Al8~(~!~ i V L H A H V G M L P Q I B I ] L c M M I L S H ^ < L L R i e! %d1~?G8~) "  [ Q L e W W @ E X P M K V b Y c O f C Q 3 6 K V u ~ ~ ~ A L S < E P L A > N J [ O B W V R ` k g D O o ~# ) .~*~#~!  S > 4 : P l 6 C M W @ J 9 ) F V B Q V ~ F V : Z U Y K M _ ; N ~" &|+n(~#; ~ g + [ I B 4 M V R [ N E X L g a : H g < V 8 g ~"E$~$>"  ~ N A X ? B M C > F J = D R R 1 _ H T O \ L \ \! " # "b!  u K > K X E 5 B S \ 7 C / N P V n Q H S Z C ? J J R ? I T Y M D o ~!>" !^!  } ? G N O Q c j [ = Q ] S T C J D N Y 6 P a y w"=(s1 /g' "  b Q T 7 g Y R N = W 7 ? U J l J N N O n G O V X ~ ~ ~ h C d ^ b ^ D ^ Q U X I V I B L 6 J K ? F R W W l b Y R e < ? O T 6 V p ^ w Z T T > ^ g i H p U W k B d Q J U T Z Q P T e M ~$ /~>e<R,$"p ~ O 1 F R @ Y L U R M Q I > P J ^ 9 h > V C [ T : f T ` e Q F W W G V > D b G V B Q 2 I H < 8 f Y J @ ] I _ V @ P H E V d U Q T M F P R N 8 D O > = a 6 h ` < M _ B C 9 b U P M L ~#f-~:l89*~"w ~ F . E \ 4 L F V a Z S F R > N H D C T E X ? 1 2 6 k - O C i f F B T ] K X E R D _ F < 1 ^ \ N \ O 5 T Y R < 6 R _ E 7 T Y 6 N J P P P M 0 G ) C R I C 5 O V M 1 Z N e T < R J C v!~%~*~* $`!  W O a : Y I U H c ] K \ O E f ) K _ g X b k R Z G U Y U 9 I G S H O O N I Q j c 9 B O p G S I _ H J S ' = H Q M [ M ] P N I L O W ? Y T W a E P B I Z H Q Q X X _ H W T O [ D [ T ^ ~!A"K" !  v ? [ \ M Z N 7 : J T > 6 F U T Y K 7 C < N C D i D Q [ P ] i ; 7 T V L K Y [ R L [ E ; F B G ~ 9 R M F < H 7 e Y ? S S X b D J I ; O m W < P F I ; 7 7 V G _ [ \ J ` P N ' J 5 K C S E V d u K W H Y I f f V X 6 _ ; A A V T I ^ Q R W k R ` F H G a I - M i ? W Z W ^ K P ] ^ P \ T H d = b W J ] e P F < V B P N ` N p M M ^ P W H 9 P A M b B < V X U e R 1 K ] 0 C Z U I @ [ W V f T E j N ( W T W U N J I L J G I U ` H g h N J S m _ W 3 A S = Y H Q < S S C H W ` E N m P m S X F Q 9 < D m ; ] X ` G T 9 U ^ U ] W O [ \ X i @ 6 W I 7 G N Z [ N P R 0 E ? O \ \ U H H f l > M U C d < W 8 J h W X \ L O b U i = Y f C k R 9 \ L Q O   O C b : D L N P \ I c b ] g D I q e Z Z E : C L S ' H O V ; L b C O Q ` S . O > Q V / ; 5 1 6 M 6 g B T ? W T \ e ; [ I P [ R ^ E : G @ X D X B b [ L L f H J O Y T K Q C Q S K L , C N H Y ^ > E S N D B G H 8 ] ` N < S N @ J B g ; Z ` > : I I ` J T = E Y b _ b a S S v > O X b Q U D a \ g ? K W M A : [ _ U B Q Q V Y K : N W = d ` [ _ I F P . < N J i R O O T B e 9 ` Z F P G = e [ H 7 9 H F ~ K 7 ] J R U = R j E I Q b Z ] b \ : . U W U a 9 K V W a U _ 4 o c X J G _ U I U g _ I V V F h F N C ; V S A a @ E j O @ T I E H 6 j ` N F ? C \ C j = T 8 ? V J > A > V d ? _ < R K A 5 V M c T @ \ K Z : g c X @ M M ` F V P \ B J @ Z a / O E V R M Y K Z < Q , _ S < C Y G C G 8 I S : ^ c K N N P R Z K F _ ? F R m Z [ F D M h O L A . k S E ^ C R 2 W C ? K R F ^ E R L K I ] ? N @ H * k _ y c K C X C H l   E K Z P = W H e ? H \ J @ N / M H D < X W R ] _ P W ' H - [ I C N X H U K O Y ` R Y D T \ X G A 7 I Z Q D O S Q = ` V c ] Z ^ W H B G K 6 q U ? 8 N N I L T a V U H J ; ^ L ` ^ D O X S , Z U ] J < Z h e b R P 9 g R j Z B M P V , t F N G e @ C O V I g U ^ _ E d H Q Q a 3 E T W ; T R g [ X 9 U ] Z E W ] H Q a 9 F F X : N O c M _ O D ] = J [ @ a P W P V \ 1 a @ S G L g [ < T , \ _ G b S W < l Z R ` a P j Y c < _ A F E < { I W I M d A a / N M H Z Z S Y \ S N n ] [ a c U D U l C 1 E 1 I e L H ^ O H \ ^ c S ` B H 1 > ^ 4 U b c P 0 @ \ \ < @ \ G ^ F [ = J O V K \ D J U Y [ g L R n B : ] ; K [ I a I H 0 [ 3 R @ G L Z ` c E \ F O N j D J < D [ T 8 ~ 2 O 6 M 6 U d i Y n T D D ` F Y U b I E > L > X I F Q ` ` ? > S @ K L S \ 4 \ N A W T J d P M ] C g J I A J [ q P \ G W < _ D b G F L O R P G M P : K H G V 2 ] L V T R [ Q K # c 8 X H f 9 U @ < B @ L N Q A H M F < K P ' 5 b H I R C M a m ] L Y Q H C L O U \ T b ] E d R < S H > B F H N e J Q c < [ C T ^ < Z H Z = W Y : J S A K N V @ V b G @ . ] U F Y A ] N 5 M D [ U f b R 4 A Q O - H V V ? Q 9 > S R R @ 6 \ D : _ _ : V Y N V t V M @ 8 G Q P J W P P ; B K i D 4 U Z N H H V H S ` P X U D I J W Z T V ^ W ^ D G B 4 J q G P : A F V 7 X H \ K = V 6 b \ Q F F N E R V K H F A N I V H Y U F Q P k ; T ] ? Q B G ] F c O F W Z _ > ` K Y f S E ^ 4 ` R E T o 9 = J J W M 8 I C R Q _ I O J C e B J 9 ^ W P V N @ _ A H % F 3 b ] \ O K J ] X D 6 O c : c = X W M b G C U U B V P c H y I K n J 7 X P Z R A D O N @ A [ D E A Z ) ; a U Z R ~ 9 c U _ O V B F c ^ Q ; M _ B 7 I g @ P a > ] H D \ M H S ] i ? > H N S K b P N N D I E : g > f T j h K [ M _ U K O Y k U U a Q N g e S S Y G M 2 ? ` X = : H ^ C F j : * H P N 9 [ t J P . > 9 Q G I > J R H \ X B F T 2 [ n f @ W a j B Q ) 3 W @ H l W R M [ R Q J - M a N H ` W K B M . q Q \ [ g E E F : d B N i I S Y 9 K j ; : A 5 O E K o X K Q A W < T I j X e E H I ^ Q F Z P H 8 ; Z N e H ^ ] L F I p I Y J h h @ > d M @ e ` i n O c X B N J H ^ Y @ \ K S T T ] E O X ` L L a i R D Z D P G b g f D N 3 U O ^ Y L d ^ W > U : 0 V U L X J G = a > W R 3 F ] Y _ b F F R > B O g W 5 5 * G > V H Z K < ^ _ J 2 D U K Q Y I Z _ T S ` a 5 e c M m a I 3 l R V M . > U ? K < M 7 Y ^ Q E j ` I a [ H N F V = s N V L g O / H L J l O f 7 j - P o b U ? I I Z Z J e p a ] M Y J S O a : U d @ J T = F 9 P O B V F M K M L M O T r O ^ H 5 B e . C A h G T U D H F C G E U U S ^ W U 4 > P S _ a 5 l Z * J J = _ F P ] l ; N Q D 4 E j 1 P [ ` b C M C _ B ? U G G N K k = G S F H J c W I 5 : Z L . \ E T U W M G R : Q ^ m e ~ ~ ` W @ f Y P Q a ] C i 1 a J D F a Z T @ 9 U T Q _ H N R L U < > J V 0 f E b i b R M B P O I N e V A \ a 7 J Y < H f O ; T E M F G R X @ a D 8 ] F X Z U } " n J ^ ; Y e : G B W Z D 5 ` ~" # "~!G ~ ? D T j \ A K Y ^ T M B M _ i T ] A V U Y B - G n 7 \ T J % C H W V 8 H V J G > S ] J O ^ C C \ Q [ H W X Z Q F X E : K g ? K b B V ` 9 k [ L O ` Q ` \ D M X G M J W S R \ S Q \ h!~&(*~)S$ !  g ; T ] W F ? = ^ T C J \ Q F a T X V @ Z L < F A Q : 9 P 8 Z Q ] K G K \ < S G i K O [ Y B @ G g H N E p Q S g = , ^ P F K K B R J B ] g - M S J _ M R : B K h D K O K B [ o I Z ~"v* 2~0&&@!d h V K P V E @ Q = L P H I 5 4 U U [ R A D Z j Q O ? V H J - * = B Q ] I A [ _ h 7 b X d i F ? S X H M K \ M _ Z O J U D T ^ B A 7 L V _ B A X ] = W Z ` ~ K I Z @ L e L Y D < a _ q" ( .~,b%&!. I M J G Q ` L B I V I m \ U ; Q Y T G 3 g ^ W = W X K K V C L Z N X P [ | ~ ~ ~ p K U a @ T U E M S C S R k H Z _ _ U k Q H c K ` F e M B R G i G E L T O Y b @ O < h ` F B J F = ~! #~%~% "# ~ T T H A X K O b A T I H V 8 N * ] I ^ D Q ` W I b G P Q N ? N V 5 M = _! # % $."  ~ Q O R R X J F Q > V E j c W X 1 K T c c Z F > Q Z 7 L W I > k L F O - 4 O Y 9 W 3 E X I \ H F M } ~!0!  ~ i S G a h Y : K R Q f [ S M S = h Y S ^ S s V G U U R R R D p V * X 2 D ~"_(~0 .$& !A ] < @ K B 0 U 7 I L H e G L 9 [ H W W J Q D R H Z W V J I H F p ] ] W ` = 5 U V E Y L N K K ^ h b Z S n Y K ? Q d I ; : ^ 5 ` ^ V J d ] Z ; 7 G c L N / H A F Y Y ` p < = I C ] < ~$ / < 8 )~"  i G O A 1 : g L . K = V > 6 G F J V F < K N - J K 8 a ? Y ` h U O T F B V c 8 H \ E L d L \ W K G : M J = X < M F L ? R U Y - H H < F > I X > K O A C = R _ V [ F K K Z u g Q P Z ~#8, 6~3 '~!~ c K X f O \ C Z ( T = ] L D p N _ _ J I J a U G P [ C J Z f C G X T < 1 P P @ C ? [ X P T a ? / [ k P T B S E P T J F ^ X ^ 9 @ L S L J ; > G ` C I M L 8 7 H 9 f U P M S Z O j R C!\$~(P'##B!  u M X K a U ; I _ N _ F U 8 c B [ X > 5 K a r ~ ~ ~ t P V Q C N A > L Y T g V M V M [ 1 d Z \ T N \ Q [ X 7 W _ D O D O ? d R G J [ f M G V S D X O H U X ] A C F B Q M Q U : G a \ ~!)!~!~ ~ c W Q i M I G V 3 = @ B i F T J Z = @ 8 H N t! " # "I!  P X R < e c T f i < W < P P O , P ^ J = k o S F D Y A 7 4 L S Q X W N R ] N h q N N ^ M K > L > N W 8 6 W P O G @ D T F P R A o b j n Z 8 _ S R Q P ^ k Y ^ E G M C B S I . E 0 2 D ~"Y' +~(^#! ~ d S O K \ K K X B > V H L S C c S G N Q G U E e ` 9 F W @ 9 c Y ] : D O = Z J O K F J Q H G j Z : E h H M T c a 2 3 ? E Z J 9 : K ] c b E S X Q [ [ Z L F @ Z \ C S T ] B X s d T ~$X.~6~0~%~!  \ 2 B S U [ e \ 7 D C @ ] A E N L F < > ? B P Y g < Q Q ] 5 m G G @ U Y Q a ] P < Q J ' D ? 7 C R < _ g \ ^ C X i P V G l E : j K ? K ; [ 7 _ M S I C ^ P B ] F t J Z K r O C J W! $6-.4~0 %~!, V Z = \ Q [ L L W Q I H e J ^ [ 6 a = M < ] N k \ K K W = D [ K Q _ R O E @ G i K R e ] b _ L h \ Y I F 3 I l L e ? H ^ Y P \ J F ? Y Q S V D [ E : b i S G C C : L D Y < ; p D N ~" %~)h' "~ ~ Q A T [ ^ D D 1 R ^ J , 4 F ` N M 9 T ^ @ = [ R A M ] 1 ; ; X I [ j 5 W D D S ? 2 > M j [ P ; M 3 M P N a [ P H E O g V < \ , W M U ? S \ C   ] ; q I N K ] O Y < f _ Y U f O X H I ~!k" !w!  V ` R P \ G O B 1 - A l ` M [ a f _ V ? M d S T T > D ` \ M e < S L Q L O E F $ O N ^ L a V Y S N X ] ^ B X J @ ' ? G S F D U N D G R ; c @ S _ K R 2 N I b @ @ W n S O Q K ^ r V L K A ^ ~ h b Y c O V H ` U L N W N E e 4 [ Y ; M d P E Y Q < T I 2 B L 4 J X D Q 8 5 F P M J N g 5 T H / ; R c ( P ` J J e ] q l m = \ L H u O Q F Z C P K m A S S B E F > L Y U G B 5 h A L U O < ^ I L S ] U S H X H J @ H I W @ \ i O N U Q 3 A O E U F ^ I R 3 E b 6 b K X J ] N 6 @ J c = J K 9 Q _ ] T Z b j S N C ; N Y S 4 P J E ` = ] T R b O \ T Z C [ Q I ` 2 D D 5 c N L P I G J T J U D ` Z V ` h 6 8 k C U K T Y Z Z N \ ^ L Q Y J U W M Y T U M P e \ K F @ < _ : ] Q K ] I T U ^ % R E X N O _ S [ F [ : : B J X _ Q J ; T 8 h L Z O > _ 7 W O E G [ W K O B S G W + : B L B K 7 D ? K Q H G _ Z y > L B O b \ Z 7 t J ] A C T 3 : G I S W ? E W N [ A a J T P i < W ? c C U X W N K c B ; P S : @ T [ K O = Z A N > R Y < E R N O U H M Y O 9 d ] A 9 M ` I q 8 N B > M . F N Q R U d > X @ M B J M a P ^ Q ; @ T L X L a C P ] / L G ^ = ` N e = 4 L S H J 6 \ J T d M Z 8 N P Y @ ] ; > H + m U B 8 M > L ? ^ ; > K E = Q Z Y 3 S P C y 2 P P G E O : e c j V W O [ 6 3 ^ 7 F F 5 t G L @ = ^ G L M O J H T T [ ] K F T T \ [ M J C \ M W P i A P W N ` M > a ; O Z a C A Q @ C d 5 > V V C ; T F J 6 9 K J < B S D @ P Q H ^ - a A A N < = P F L P S M B i M S ? P K - U ? Y \ D \ I X K A Q K T K B F N 2 W \ L H @ J P P R b Z J W f d U 7 Q L O A O ? S P X c L = Y T i F I C N V [ E Z D Z ? E c 9 Q Z S 3 L M A h R O ^ Q N @ \ a \ F 4 e K I ] ] R @ b A E b 5 X I A H A E U [ > r R P X W K ; @ e Z A S M f 2 D \ g T 8 N 4 c Q Q P B T ] I C E n a F k N N X = ^ J Q X Q A V ; M @ _ 9 @ a Z N U N I < p E T F T = J K O Q H g J G O M ; Q Q \ _ ? O S R I 6 A D S S J N > O Q Q 2 : k R Y Q e @ N a ; t < O [ V L U T O D K ; B e ^ I L I 2 L W d B d Y J O ] h W = J S N X T 0 Q K R n 7 Y F D 4 M n B Z J D R E U F P R I R N P A W D h E _ U X M ] A G g = 8 P g H < e V 9 A A D t O I R O R W a W P Q T O V i N M K W g _ _ H @ E I W < R S T B F v 3 D L Y M @ 6 K c _ 9 9 < R B A H N < Q P ` K X S e 5 S ( K P U g > _ ] _ ` C % > W S H q C l i K 5 = G j ) D ^ U ] 1 L U a O ] L S N P C u 1 M I = g D a l b 8 X Y X D F i E E l M ` 6 Y W Q T J Q n V S M R 9 8 j d Y W \ G [ I H a Q Q c j U J O Q 3 = _ Q d h 2 W Q J O ` = V = K D c Z N W V = u H 6 [ o / h \ Q A B H ` 6 5 Q = B A Q O ] W S C J L B L ^ G U g U ` e X c > N P 9 L T : Q 7 9 P f a K _ ^ ` V > H b F Z O b U B [ R X M I V > F Z Y I W f Y E 6 L 6 < D g A 2 6 R F u E A U M d ] ; G A J I j Y G W > C h N Y O R X D J Q T X C P Q \ _ Y J ) S H ? 3 F A P O o e W C ] M a b ; a X