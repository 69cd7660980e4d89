SIMPLE  =                    T                                                  BITPIX  =                   16                                                  NAXIS   =                    2                                                  NAXIS1  =                   60                                                  NAXIS2  =                   44                                                  EXPTIME =                   60                                                  DATE-OBS= '2027-01-06T21:01:05'                                                 END                                                                                                                                                                                                                                                                                                                                                                                                                                                                                                                                                                                                                                                                                                                                                                                                                                                                                                                                                                                                                                                                                                                                                                                                                                                                                                                                                                                                                                                                                                                                                                                                                                                                                                                                                                                                                                                                                                                                                                                                                                                                                                                                                                                                                                                                                                                                                                                                              C N Y P ; U D D P g @ U L G I ^ W \ T R [ R L O D M J Q M W K 8 C Q ; \ E _ J ? T ] \ 8 L U X N a ^ \ V K H P M ] N H R ^ Y X 2 = Y G Y ? L Y 9 E 5 ` F _ c H a [ , O M J V U @ U t F L 9 h 2 > U f Z I ^ V ; T S T N 1 S V V H 4 R _ ? I _ F ? S L F N L V : ` G d Y P U 9 L [ T @ L Z W T O ) G J J Y : S H F b M @ G Q U d [ I N H A P C N _ Q e Q n S ? W R F L F S [ O j W Y F R g [ E b 7 ^ E J D L Y M M M ] T O ] = = X b T \ P S ` F ? J F V L M \ b k T Y S ` [ Z @ ` B X Z _ P N R B I > 9 O K ; R : c V _ < S N E J M _ @ _ I \ N Z \ E E ] T f 8 Q T ` Q a E E p Z I L 6 X R > T @ A E Q I I 7 B = E : C 6 I f K 5 L M Q K c U T 1 7 e M > S 8 [ O U T Y Z U E U X X F / a Z ^ R G ` J \ Q ` > ^ I Q E S N ? + 7 g A [ Q Z K H E ` M R R : I M R [ \ t 9 g ^ s J H D O 5 Q X \ \ G W I F Z J < P = ? ? K C A P I > N B H Q 6 K \ ` N C N N Z C M \ V N V ; V 6 ] ; P Y A B \ W N B \ 8 R W T J P D R O H < B [ \ Q I ? V < H T ^ > b V ; S 9 h i Y S C L Q A K N T E H B g ] f B H O M f A N I Z [ B X C G N E B S X H I P @ = e U ? T = a G : J J T K B P R Z S S O I F W ~ y a Q P K T \ ? @ [ G b U J \ = ^ C O N O J Y M < J E ` X _ W M B 2 J S Z \ I ` R P U L J ? C a Q b I P N Y M ^ 7 ~! !Y!# ~ T Y Y ] S G Y P \ B U N U L [ L g L N L D K > f P X Z h J G D = Z H g Y I V G Y ; B I C Z i N S Y f l L d a ~" $ %t$ "  ~ Y N K E N W b 9 W b U T 2 R J J ^ = U Y E o ~! !X!5 ~ j _ _ F c ? G K Q M F : F J 9 T ^ C S P x K I V Z w!i$~+{/1+~$~!T ~ ` 9 I S Y @ Y = Q R 8 N > J C N R ] T C ~!x#~%'$t"X ~ _ 7 K R ] B W S ` w M _ [ L G T h F [ [ _ I 7 ^ ~" 'Z1~8 2 (&"( ~ P W c I Y ; S Q O Q H P J G L L F D 9 [! #f) ,~*~%~!~ v Y d Q U V \ A J J Y M e ] Z L P U M T < O V H j!~&~0 5~03&y!~ ~ a L T H R ` H N P R k R M S O W [ f K Q! $~,)2G/P':"+ ~ M ? V M O L J H J I O 5 D ` B N ^ G F U V F \ Y! #|( *~( #`!  _ Y O A X O W Y S ^ U 0 E D E ` = H O T R!'#~)~.u,c& !~ l Q U \ ? c I B D W d K W H < M E H Z Y U F M h A ~!I"5#9"Q!4 ~ P M K O W [ b Q J c T b I ` p J S ` S = X ~" $4&W%~"~!  Z D K N Y A N U b G Y X Y V ^ Y \ X ; J S [ C [ M O ~ ~ ~ ~ ~ I h ` \ H > P H Y G D I c > X S Z L Z 3 T W m ~!X!~!~!  d M W L V W A f W W G B H S T c D b O v d @ ^ j Z H S K F h B A I G I R A ^ S F 3 R M F a , T W ] ^ R P x B E V ~ ~ ~ W i j M O W P M _ J I Y , g B S M ] Y J _ Z P . J J P J _ L P Q O S O D ? 5 ? G ` C O L E Z E X d N X M T [ A ? ` P J E ] A < D B d O D M Q c E \ Z L I J Y T F P @ Y k H T ? S L ] P e U V F ; _ Z J v F U K U h F d J N ] A ^ < H G @ Z b Q Y ^ O @ [ S = = M D = L ( Y J ? [ > : i X U U J Q ( J N R N ` P I K < h = U E ] G > Y P D ] ? Z _ F A I b T Q S B V T M n K P H _ I E S L ? E P S U * ^ P U ` N T T s W B ? f S \ U 3 R Q K H H L A = 7 b ` K O W A = S < G G V C W e @ 5 F X W 9 Q E K r X F F E Y G T [ W b > S ] S Q ` Z < O K R T F W N D Q V W [ F > R _ E d : J [ l ] _ c V N N Q @ ? W 6 R I F B F _ ^ R 5 N ] ] U ` J [ T q x z ~ K N < M ` ^ D k C I Z \ = Q l D P S D L S X < W ` D * [ d s D A F P V F ^ 6 > O B L Q _ _ U ; M j M N C W Y S ^!6!~!~!  ~ \ : W I H P H Z Q N Q X L I U T [ C H D e 9 1 Q @ K e R > J R H X Q T 5 P U L c M E G M I F N Z a X V ^ a ~!~$ &~& # !' M S W 5 N ^ I h m O I R P O D h > B B Y B N R g ] 7 ; R ] O Z @ T H N C H ? R L \ W X ` X J G D i U A b J! #v)~/~.6' "( ~ A G \ c ; > 8 [ W L = A X _ U P J H 7 C R F N O _ b A Z = S U < e W D E 7 T X ? N V M J \ L C P M 5 S S!7% - 4~2d)F#  ~ i ( R U [ E z A U E [ \ f E d P I T J B = T S I P . T K ^ ; i U @ Y K K D 3 P N O O I T 7 d \ = 8 R > Y! #~* 0 . ' "7 ~ V _ k G _ P S ^ \ G g O G = ? R O ] ? D h ? ] C f 0 c G O 8 G O M P L \ > k T c J C M Y B \ ? Q Q ? ? O ~!~$P' & # !  f P b O K Z O B J Z I < E = 9 P O K P M \ M D [ 6 ^ M d @ K O b P 3 V U N G d 2 W Q < ] [ T Y X F D [ Y J L ~!'!~!~!  ~ U d 9 8 V H a E B F R 9 D C > P K W [ U Z > Y K P Q C M H ] J T 7 V P A j Z a K _ F B E F Z G X S ] S 9 D [ m o t T j Q ] m m M h Y I L R _ G X @ C T G J N j N A [ M K K Q J U Z ] [ W N < \ D X ] T J 3 @ P S \ C U T E e V T N C A P k _ Q ^ ? > L f I T ^ G a N @ ? H J P I J a K M L N Y Q W j N = \ g ? S B M D O i 7 K H 9 K T N ^ = I ? _ K ] d 4 F ] F A S N \ L O R X E 7 V M H T O U T 8 b S a ? 4 R \ \ J U > K G T S F O 5 Q [ [ C O U \ N N X J D Y F [ I V F : P k M Q N 6 Z S < Q K ] N L U a L @ K N O Y U L R W 7 U g C K o J d Z X d M F f > W ? P F e > L Z N 5 _ \ D a \ K I X 9 ? ^ H @ C F F N M I P P L h H Q \ S V R R Y H T R S B F c L f \ Z B X Y M p K I Y D J O B C W O K f @ G S R R D Z F K e G ? N B Z X ; L O S H > L Q R G Z 5 G F Y U R W h ^ V c N I A [ : ; V [ A B _ - G L C H > G M + & 8 > D e ] P G D F E W Z B Y W B A U F O ^ a O E C _ J Z < < N A L M Z N S U G / U [ P W J S h : P T f S _ W 4 X O R L 9 M S I h S C U f E g I O S O @ ? I X h p D a F h ? _ b ? B J P [ @ C L K O ` K _ U B J J L F X D Y ^ T L J X S P 1 T X T T Q G J G ; U J R < U < M ; 9 K 7 R M R H P P U ` R I Q N N M I a ] S L O O W O E K [ S F \ N H % T W b T ] G B ; Z [ ^ \ A G \ D F P W \ I b Q D N S @ G S A Y M ` M Q P Z e a I J ] Z K L I A ] T Y T S 6 O Q Z E R \ U C _ M C T K V V D R L ] T Z J M M d E Y 6 0 < d I M 7 T P [ ? I Q ? M H i Y U M 8 H U ; I C \ M I U g G 8 b E I I V K ; O d M E = [ B ] V @ G B ^ N W \ Q G A 6 M = G Q M > [ H ` H I D H V K = B 5 D D b O D k Y \ ] P @ \ F J 7 K L N = L U I = D d M J F U Y ^ C D g Y G G J I J X V ] [ N ; G K \ C J ] U P R E A T X _ T N ^ D 6 4 P ? @ d M b V 2 O F N H Q L ? T