SIMPLE  =                    T                                                  BITPIX  =                   16                                                  NAXIS   =                    2                                                  NAXIS1  =                   60                                                  NAXIS2  =                   44                                                  EXPTIME =                   60                                                  DATE-OBS= '2027-01-06T21:02:10'                                                 END                                                                                                                                                                                                                                                                                                                                                                                                                                                                                                                                                                                                                                                                                                                                                                                                                                                                                                                                                                                                                                                                                                                                                                                                                                                                                                                                                                                                                                                                                                                                                                                                                                                                                                                                                                                                                                                                                                                                                                                                                                                                                                                                                                                                                                                                                                                                                                                                              E C Z F = J g N X M J ] F U Z X Z W Y M Y T P U N O E [ N S \ O J L B K L L < 9 B E L S V N H P @ V ; Z h X T T < G P S L I V R T C X ] \ U H Q H e ] 5 _ y K H P C C X A _ Q I G H @ > K X ` E a ` P T N H J Y 6 > T \ L J L R G Z O P C ] a @ c @ 9 d K V V V L 0 J ; = F ? J 5 X S O I K S Y Q = U G X U ^ T Y O > = Y K _ \ W 3 < ; L Z ) 6 R T P U Q N W G @ Q c Q 3 O ? \ A ^ L < I S _ I 7 K ^ O H [ N H S O J = \ C E D U Q a 1 U W a H K i I X E E ; C M I E N P h V K I ] \ < V R R U ] b a j X ` h G T B I ^ ` 4 ` a H C Z \ I F Q Q f M \ C O O U ] k V C S Z J B H J K + Z T b P T K F B M c ` S D R n H S L o K G Q A X 5 ; I A P P O H W U 9 X X M . L W L B u M C ; Y B Q _ P 3 C E V C G _ G E ^ K S V Y P K @ < Q F ? g X = H T D U 2 O Q C \ Q T L \ ` # M K I L b R ? B Q W b E R 9 D V 1 H V P K K < b J Y F D M @ e ^ S S C C P K S R = K H / J E \ e L L L _ 1 e o P W S J ^ I L S 5 L W N \ I P k 6 M L Q ? Q = D Z P P V S ] L < H L ? K B U L a K Z E S F N = > P ; I m ] 9 O H [ O S Z ? 3 I M K X Y D I 6 C Z X E e B y Q A T X O F Q - Q F D E O H 3 C P ` ~ s S M L X ] L 9 \ H U Q a T P ] [ F O 9 a W Z P X R J e J A O G B U O N M H E 0 Z [ P 9 8 T Y 7 V I C _ N H O K ` ~! !H!  ~ I J P ? D ? L R S Z L P > H F . a O 0 _ v Q O t r } P X = 6 C Y V L W L L L M U G \ M N H X N C ` A 6 R N L ~" $=%b$ "  ~ R ; D L U ` W R L ; L N ] ; F ~ / V G P M [ ~! !i!Q ~ ~ Y \ O V I = a O S R D O < Z N M O N e N a F D Z r!-$~+ .R+z% !: s R Z @ I I ^ T A \ Q < F Q I X K k I S b ~!~#~%N$.".!  s W R ` C X a N E M O Q Y V 9 L _ n E ; H U ] X r" '~2 7~2 '~"  ~ U M J R Y J S S S H L R [ Q W N Z ] \ t! #"(<,~+ % !~ ~ M W B G \ N ? $ W R J R H O C H a P S J P R W ~!~' 0 5 0 &~!~ ~ T a R A ? H c P K A K < ? ` ` c @ S C ~!0$~,03 /['I"  z Y C V ` \ M g Q 3 \ C N V U : T d @ O F b G L \! #?( * ( #~!  ` S Z U W M R M Q Z S E T H ; U J N [ P e! #~)g. , %~!~ ~ ] H b X N V D P O H q P K W T @ _ 5 A : U H W Y ~!+"x# "s!  ~ a F 2 7 k ] Q T \ , e m R E Z P M ? [ [ O ~" $f&;%z"~!  : \ H A K R X b ? < b T 5 } l @ B K G [ m X I L S p h ~ ~ { k N N ; h G I / N E T f [ a 6 N U U ] L [ D W T ~!A!~!~!  z S T 4 J 9 R ^ D O t G S F E J G b M M ] \ I H C = q Y M V R V - c G Z B g X Y K 8 @ R R Q \ ? P B M A A [ R c c ~ } q Y @ B P H Y c 5 Q h K G E R T B G V l [ M T c V ^ U H ] \ _ I D G ; 5 R : _ R S J c O F L M * L g J R O V w P = a > V U H K V V T L k T [ _ , N D ; Q J K A E / K V C G E < Y N I B p E : X Y I @ P X Z 8 F X H W 7 K E Z ] M L V D U = @ _ ; V a ] H C E Y G \ S F [ T > P N V 8 S @ = h @ B N S L f M V [ V G F J h V c Z O T O m > = = H 7 T F i X T C > Y P ^ L 7 E > J M P U W h F 1 _ C T F U X H d X Q F \ Z Z b I ] J V M ; l Q G D W > P K ^ R P A E ? L J S Q \ S l T d ^ M V K U J T J P O H [ Z 7 S P 7 U O @ W d V D a J O M C B A Y S L ? K L m ` I j K L H J ] K O N ; P = C [ 8 B \ X ? P M _ \ S Z K c H ; B O @ g _ > c Q I m { ~ u H Q Q N P H c M G F E = Q / I R T T \ : 7 ^ N m A A Q W U X ^ Q K W W G \ L @ Q 6 = S a V S m E I K h 4 T H F ~!J!~!~!  y S ] P O _ e > b 4 > Q 8 G L a \ R a @ V Y Z c 7 h M @ I P R P d P N j [ \ D = ; V Q G G F A F R T g T W S ~!~$ &~%~# !  Y [ M ? W D K = O 6 Q O @ ) C L X i I d M M V F T U l 5 P ` L W ; U A C N 9 ] = T X U b Y T V 4 P K v Z [! #~)~/~-r' "> { Z V h , X < H T ^ a w Y > E B > S ` G @ ) E L N ] R P S k U f l _ N H G [ Y O @ a R & Y X Y S S W ? B \! $m-J4z2i) "~ ~ a N Z [ V R M J ; N d O 8 H R J Z : U Q Q j ] K P g K e D Y N A \ S V Q \ < G J l Y [ G P ? k G > E O `! #~)~/~-~'%"" ~ B E d K I X G S V H J = G O b A L Z W K K ] ; I a D T Q A F 3 W . 3 g R f B F 3 L P F a P H _ j Z Z a Z ~!~$T&~& # !  r W [ = j A / Q B L h Q d Z B j \ M E / G V e G l T d m W T O K F ; L ? 4 M I Z R ? c / K S 4 S F g R K C d ~!/!~!~!  x R A P 3 Z + b M ; G X T A a p M L A ` L O M d s _ I Z V ( X Q ] _ U ^ e G V e @ C < T W C H [ G E C P c 9 U R e ~ ~ f \ Q N Q ? S R L E K W 4 ^ Z V m S U 5 B P 4 S E K Q d K R V T W ` d [ _ Y a A : O ` a W Q O T C d V l 4 S C Y L _ 1 f ? N U 8 U g J X 3 T X ? X F U M R 9 D 7 [ Q K N L O T o A O R I ` @ ; A N ^ h ? J D S E A D 9 d L S j M I N _ G D G ? J J f K p A > D 7 ` J R 6 6 L H B ] J P X - @ O = F R X ` _ E M X D K T V S I 9 > ? L B H U ^ [ Y O I b = ? m D R K P < b K V @ A G O V C \ B Q \ F B H @ _ J N H X L L N A < Q T P K Z J W H [ ` ; R X X I b a 7 S S ? I W r L Q X J F I [ T _ H ] P J 6 D V C T F M I Q 6 J D [ M 7 H W X S B I 6 Q @ W ` ; U F W G X P ; Z D R \ G L ` Y M 6 ^ J = W Z F T O Z M J Y A I Z C I d H h O X U Q I ] ? E ? L a 8 J Q Q E b . R Y K G R H O = ^ Y [ h E F F I 9 S K Q c T 8 C F [ Z < M > A > f < 8 P L ? n N M < 2 M c O D g M S Z Q U B ` N K Z [ O @ ` N F < B \ X 3 O , W I T J m O F C R : K b 2 4 f V W a ` K c ] D S Y . G E Q E : U Q 4 G Z O F @ < R ] ? a K U D Z P L R Q U E P [ Q ^ \ _ K Q < q R Q O 5 J @ V Z M F 3 J A ` C Q a ? V J R j U G C = ; T @ G [ 5 M L L I _ M D n J V W 3 : ; F G : S J Y k q K I N ? [ : P N ; K O B > ; J I [ G I P Q = L J T a _ R ^ \ 3 h L K M N f [ [ N M L W ` ] M G F C P H v K k O N E P > 8 c O X a U [ g W Y V N C V F N S C V d W K < ] P > S b U U ^ Y ] F \ C U J e T 9 g M V L ? B M K R O X X [ K J Q P I Y L Y b H n ^ F E ] > F P Y Z 9 k P F E > ? J \ D P 2 O W R \ V O c W W J N X R N E H F < U O C > L ] F E [ C j [ V L < L R C g N @ T P D F T V V J H B H W P Z J L g F M D , L Y @ K I E K h U L @ ` b C D S H J K Z : i A V Y ` : O Y S d F