SIMPLE  =                    T                                                  BITPIX  =                   16                                                  NAXIS   =                    2                                                  NAXIS1  =                   60                                                  NAXIS2  =                   44                                                  EXPTIME =                   15                                                  DATE-OBS= '2027-01-06T21:04:50'                                                 END                                                                                                                                                                                                                                                                                                                                                                                                                                                                                                                                                                                                                                                                                                                                                                                                                                                                                                                                                                                                                                                                                                                                                                                                                                                                                                                                                                                                                                                                                                                                                                                                                                                                                                                                                                                                                                                                                                                                                                                                                                                                                                                                                                                                                                                                                                                                                                                                              Z B b S j S ` E D 9 j ^ I O D D G [ W F F a B a X [ ] K K K y J O ; M W w e Y & ] Q q T > 6 p e i G F \ ; D O J o \ 7 T F R M A > [ D U M k Q D g M l N s 1 m [ = Z E _ ` s h M 3 C d D V 9 ^ x W K c = C d T W N @ e U 9 L D E [ Z h @ C : M F K e 3 F 9 W K J Q = m S W 4 ? B V k a C E g ] N + Q E Y 1 8 L U O X ; P Q D C H 3 @ C W R K M M 2 e R Y P ` [ - [ ^ ] M c P Z X C Q > I D ^ @ H O n T H ` > F N [ a S G E : H W X T I D \ O ? H P a W D > 8 T S c I C L I W L : Q = Y X Q S 2 a ` 2 F \ N @ \ Y I Q M > : B X B = 0 c ; ^ R # E [ g V X N l G I < X H 9 L Q 9 D X D > X . 4 \ P H [ W Z i = T K A < g I E = \ b ? T 9 < @ E > ? Q P j W H 8 R D O > @ P C 6 Q A d I < K 8 4 T D ; I ? [ } D < l 7 L S b J [ 9 @ R Q ^ > \ J E ` T P U R > J A 6 < e b F h S I 7 ] V s ? F 9 J K ; 7 Q @ O D L b c [ Q R \ T Q J R \ W & [ O b 4 < 9 ; \ B Q 7 X M Y P ` E N E - K 3 K V V J T G 8 0 7 D m G S L S O ` > h I C _ Y U f i P < C ] P ? H O a S Q Q D R T P ? a < h ? S R S P N M h M U N 8 ` 7 A H \ D l r M ; T ; > 4 ] S m i V B ^ ; c " . _ J L ] U W Z R M J G ~ 7 b h o H J Z 3 v P f i [ 9 [ T e 7 b D F X L ` C s [ U X 3 A m P 7 W < @ Y B Z / G \ N F [ V Q 7 O N T K L < R Z G I ^ E [ ~ ~ ~ r $ X 5 3 F L M V L   R \ O G N V P . i M K m ] P ? i I = L : D 1 e : G 6 E > d U E S I L ^ B ' ? ` C W S W f m ~!q" !~ ~ _ @ V ? # B L b o \ V > I N O P a J 9 U b J R T y ~ ~ d \ ^ 9 q L R ] b B L H I Z A 2 T M R 3 T > S F _ Z \ ~!~#u$~#~!~ ~ D [ ] H 4 U = J i A N O \ ` ^ E g \ K E Z l ~!3!~!o!  x M W W l M A Q B ? X m X 2 O ` U U [ < R 6 [ T \ w! "~%~'~%~"~ ~ n \ = A ~ 9 M S R D @ W \ d V / O G R I M ~!7# $.#b!~ ~ n a F _ N G J d   < n X k P T P Y 9 Z ^ 6 ? ] T G ~"M%%&~%="? ~ f G > K I M @ R W Z j j i U P d e s R Q n ~!~$ %~$~"g ~ P W [ A : Y ? ; W 9 R E b 7 B R o ? 0 X C N T B L ~!:"|#{"~!Y ~ l B G N T P ` 2 M E a Z E Z K 6 @ W / U C v!W#<$y$ "  ~ z G \ F c 6 8 o a G d J H X D S ( K ^ D F J ] Z o K b! ! !  ~ c d I J T R . k F [ e j n m T a c 4 ? P c D [! !~"/" !5 { [ F W X B W > G M D I F j < C . e q ` D F K I g _ 1 R f s o ? ` O = I M ' C 3 ? M W l N f P L S a 9 F = ? Q } ~ ~ ~ ~ } J [ E 6 ? 3 X Z T R P 1 o 8 L K L \ > F @ k 4 b v U U q V V d f ^ [ b S p P T 5 R e O G R ` I J K Z e F P ( Y ] P \ U U H Q ; 1 = T @ } 9 H V ^ ` _ A 7 Z S H ~ K = E N y M Y L b B ? F ^ M 8 g D q Z B Z b   Q U A ^ X X 8 ` c F a C T ^ A @ c W K O Q M i ] E ` " [ P T U ? Z @ > U @ l Q , Y > E I V g Q 7 G = I I T H ~ A E [ T 7 > B a Z > I V F K _ t ^ 4 $ = J Z G ? c Z > 3 C H f U C G N ' > g L * g \ 4 ^ _ Q N ` Y . V \ W 0 ` O U : I Z O \ B Y H ` J Z ^ Q @ R Q ` U M H = / b g L Q X B 1 ^ K a ; R I p I b T S N I B Q R R ; 8 I M P 1 o V f 8 \ K N Z G X G = b 4 Q a T O J J \ H W J b V W I B P R O = b f r 1 P ^ ? C l M ~ @ U T / J Q S 4 V a U e X @ E K r ) Z ` j O L K [ ` = \ L \ A O D a W C E ] P * K U S Q D . X A V = S ^ W J K 4 _ ^ Y } E R : R B 2 V > A H B p % C r H G n E g C O h g N O [ < 1 r A ` c ; b j G R K = ` 9 O I + D M @ O _ p [ S U S W X ^ X ~ ~ ~ ~ M A P 9 S Y i O L l \ Q i J Z O c [ [ > X S E 5 C U W M E 2 H L n E Q b M Z _ [ L : O 3 j L C e = ; > N A T Y ~!~" " !  ~ Z e M T g I O ] Z Y < D \ e G E A ? F b , ] D C C U j S M ] B I \ H Z N K 1 H 6 X W F G 9 L F O O ] B M e w!j#:% $Y"s!  k : ; X ^ _ I V , S Z i U ? S ] L a E W W b _ K M O L [ c - J v A K ^ R \ G J O _ O v j K e ] 7 D T : C f ~!~$S&~& #)!  o ] m 0 , V j [ u Q B C B d C Z V I ? ] 7 Y ] O 9 M ^ j 5 > ] 1 d H f = I N J E H ] g G T Y R A ` Y S j H ~!`#+% $c"t ~ e P ; P ? e a K A X A B L m E O b Q L R o a M 7 H > h I g g . L R   6 5 5 C ^ G L N V c U b @ f [ D < 8 B Z ~!~"." !  ~ Z n Y ] 4 3 g 6 g T R R C D < ] 4 @ P H b a C I Q D Q 8 X C = Q 5 E P U 8 w J J : K Q : X A 1 L V ^ O C [ J ] ~ ~ ~ ~ n V e D I Q . G V I ] a F S : j W F D j D F \ u ? ? 7 P K _ E ^ F U J c X O U @ D E l J c J ? N 8 _ k D ` a c K : P | f U 8 T H i E P H Z G \ [ 0 a a S B L [ O H = k b _ = F \ M N ` 9 Z R ^ X N R H Z F M H > j V ) ] > K X ? K , ] P T W Q K _ B a B : E 7 < F A p U 4   [ _ = H B e < X V 6 A G F W I K ^ F F M ? X L T ? P l [ b J G I 9 E W ` a [ 9 K ? > J 7 o N h d T ^ C A H m < C E a 2 c X Z V b M 8 ; [ 7 N J T c = 9 S = D E P f @ ] @ ` k Q N V 4 A Z = q = ^ 0 \ _ C ^ U P J C ^ U V ^ 4 G Z L P c z S N g G M R e N V J i o 7 H j H _ T 6 2 h U V L O N T I L _ c D W F ] I D V S R S M g @ L O D d W 7 b 7 a g [ Q L W V ` _ T A ? f ? . Y 7 d I ? : K K b ) P ] R V > ^ _ R Y P a L F h L J I o Q d J $ B o G Z ] V R P ] J D t O G S T S V ? n M d C 5 N 9 [ q b ` ? 1 \ \ H h G i = c W ? g _ C e A F ] O H ^ X J N R : \ U _ k Y ^ P C R y D n G = H f E P W 6 V P Q 3 R H C > L \ P E W 4 V e 7 b P F ` M L ` 1 $ S d C a A 7 N N = 5 W D O G C * G N F : ? R p C W I 9 N \ C B X a N ] N Q b 8 m T * C L E b ^ 3 K = ? M d d : Z ? B I ^ W ~ U O ; J a L : M 7 I G L O G ? T ; 8 L L V G P : K ? 9 : > N N R S S K G ^ e \ > O U S g I ; Y \ U ~ ` @ Y [ I L H J K N 8 I @ ^ V K # E I A Q E B R D 7 \ W V 2 \ d X c i M a O P > P ^ d A X J E U b b D V S j e T [ X ^ J < I P _ d \ a X Y L E d Y T U C Y P G g C X ? T g E > > Z Q 6 I 4 H ? n W ] m ? I W = K L T T T M W N _ R = R C G @ U , 4 : d G L ^ a L : 8 R ^ Y C ? L D V Z A S n [ O M ; e B 9 K U M d Z Q ] k { P a f | A R | G c i Q I W I D A C @ & I M / = @ = A 8 Q P U ` f ? R J 5 T e H i : S   L D K E K < [ _ C : L M Z U N [ 1 < F ^ T I \ [ f 3 < C H Y ^ ^ D X e D M K D r Y _ L P Q