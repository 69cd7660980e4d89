SIMPLE  =                    T                                                  BITPIX  =                   16                                                  NAXIS   =                    2                                                  NAXIS1  =                   60                                                  NAXIS2  =                   44                                                  EXPTIME =                   60                                                  DATE-OBS= '2027-01-06T21:03:15'                                                 END                                                                                                                                                                                                                                                                                                                                                                                                                                                                                                                                                                                                                                                                                                                                                                                                                                                                                                                                                                                                                                                                                                                                                                                                                                                                                                                                                                                                                                                                                                                                                                                                                                                                                                                                                                                                                                                                                                                                                                                                                                                                                                                                                                                                                                                                                                                                                                                                              M b \ M P K ^ W ] W K 9 S ^ N ? J ^ B T > G H W E F M ] O O > G S Q P > \ R L P ] _ O a T \ [ F K U b E H M P Y I @ G R M > A I [ M L X ; G P Z Z : V F T d I J N A R F [ K D M A ] U K a K M X K P M 9 X V R S ] c P G L d X U X Q W Z \ M S @ Y E ^ G ^ W P E K Q ? M P D D R J L > X I ^ R @ L F V O O J @ V I U ` P ? R K Q Z Z R N H Y ^ ` R Z F O > T O N T P X V ^ E M ; N N R > K C U I R S < F \ 5 J W < S S B L K L K S Z F F W ^ > K O C I L K I 5 U R J W R K R D J J > ] : \ K H O \ ? M U Q L X ^ S T ^ M C I O E Y U g R A f ; ] d M F Z F S X Y O H \ G P J H a T W S E I I ; J X T \ T Y V M B Q Z \ S H K D P L L N H Y T Q T H @ Y W I J N q L H ? F L \ L P E V b I H J N B W < _ U H G M _ F ? U = K W Q Q R O N 8 X H Z V I _ V M P D W B X M ; H P N @ L X R X P : S K H R _ D W L 9 D I G b X L S J Z J = J F A C X S A Z V H J W 9 O T U ^ @ \ W J ; L D P U L N K G F W J a I ` A M @ R \ C V ] J C ` M V U T ; E E : = P L S g E H R E I L Q U U \ f V C _ n _ R 6 Y I P Q Z X L B X g S I L I < [ I O V Y Z H G ] H T R d M H J V ^ Q K [ @ P ` N K : > I f e I e P ` J ? W L Y ] M Y V W d N N _ W @ D G 1 ^ H V M N U O C M S E L ; H G Q M ` U W [ \ Y 5 Q 6 F _ K O Q ^ H S ~ ~! !  ~ j O P \ ^ @ K K S W X J P E P D F ; U V Q X G Y l c i a _ R H D F J E K L Y ] V @ i T = H U N \ _ Y K B S e ~!~#^$~#j!x ~ a Y K W U U W C M P K M [ L F Q V N d U T T y ~! !  { a i G _ M P B J H ^ ` F > ] T Q R R E J H _ P _ N ~!<$ )C,=) $ !  u : Q N H ? J ? R \ I F K R R V Q K I U N |!C# $*#z!~ ~ ] T P e S G S O G = N E Q O S Q F D E Z P I X A }!~& .M3 . &1!~ ~ O R N M U A @ T I F K E A M \ ^ \ M \ [ ~"~' * ) $I!4 ~ D L P Z J K T C L Z P E X C A W U W G Q P P ^ x!~%\,~0~,n%`!S } b Q Q @ P J Z Y T _ < Q G V M E H G R {! $ )~.~,I& !~ ~ K R ] T g < F ` X [ G O U P I C W N L B N Y E a! "~&~(f&B# !  Z ^ H Q M W 7 D J _ ^ K S ? Q I U P i O O! # ( +x)~$~!a e L S N I P < T U U O E N O T T 6 L K S @ K M a M f! " # " !  x d = B W B L R M U E I ^ > 5 J O ^ W U K N ~!z#~% $}"[ ~ ~ \ N ^ \ O 7 N W N A G N > Q _ E X V _ E Q ^ \ \ W t ~ ~ ~ x J W F S N W S T T H B ] K Q L Q Z ^ K a W c T ~! !~!\!  i A R S Q Y O _ S f M \ S R K I V K = D ? C ? R M ? I R Y N P Z ? U ; R A Q J P K E X E J X Y V B Q b ? Y J [ X ` m m V G X V g Q F V H F O H P V X V [ L Q [ O W I @ M e H X ] O ] ^ P U W B W Z a L R = Z G J ` Z S F E D ; T R = T R M U P A R ^ U I S J 7 I L R R d Z S V b O L F G R N V V S S @ N T B W P R P J = Q M Y Y N Q D Y W C F > J N Y F Q L M O B U S R E \ = Z Q C E Q O G 6 Q I S Y F [ R < \ > P [ M Z N R T R I Q P F Y ^ B V \ C H J V F R b P L V \ P 8 S K M W D I _ Z N ` @ P j ? H R A D U S J R V ] P d N L J M Y N Q O C X O N N L ] S i T Y I P E [ H M J I R D N I I D ` P W Y R O C N G V I C D R V L L k H F > [ = Y c T Q U ] F C N ] G V X R : U 1 ] D [ K I H I N N H S K F C a W N O ; U R M S J Q f U Q T L a ` F ` K \ F K F < Q d ~ w _ X P R U E Q Q O : _ 4 V H L T @ L F 5 T O 9 N M ` N D J @ R C 9 X T S V b G - @ F D S I X X A h R H Z c X _ X }! !~!J!  i L @ Y I U J I : U V R K < c X U N K W O U W S ^ Q F F V N W ] O V L J S W S Z ; G _ T U N B C K A ] W M X y![#~%F% "~!  d J L c ` K > Q Y ] 8 : J ] Z R N L Q K b Y _ F ^ O Q I W 3 P ] R R O Q U P O R Q V M R K ? P A K Y T U \ ~# '~,d+ %~!~ { J M S W U Q = N Y E d P F X M O ] = J T V O X E F a M K C T S 7 I Y R N G L X G L M D E \ V B R C W Q W! $ *N1%/O'~"G ~ [ [ T I @ Q K @ C V V ? \ V L M R R 9 E \ O S K V B T L K P N P G L < K K 7 Q W S ` _ a Q B N L R N T e ~# ( ,~+ %p!~ q ] S ? [ N > Q Y S G R U R V G O L L ? a N ^ S R D Y T M N I R b T R G K Z V M E U K ? R N ] E M D N O f ~![#b%4$~"s!  c V M ^ e D Z ^ M J F 7 Q S Q : S X Q M R N J D W V F V A D S Y M U Y c T [ W H = H U 8 J J P O a M \ Z T f ~! !l!]!  c L A N Q 8 O = Q T Y T M T O Z S N H L V L E F J G P S W P d U M Q @ M L V H Q S I F M S C 2 P V Q J < Q L [ X R p h k Z ^ F M W R L T T R L P S Y G _ K Q J E O T _ V V T W N N P W X [ ] U ? 7 T M H X P O M ] O N J @ e B M ] H [ U V S Z T V D K I > E O E H T L R Q X T Q I _ I N E P P W V F R U V F @ h B N Y [ c Q ? X J V S T I ^ D ] \ S = _ Q O k I G E I W X T D W > p \ C ] N P a 6 K V f [ Q I Q P M X K _ B ? < U S Y a Y A Z V 9 O H T c \ W K V _ E R O T Q ` M T K R J c Q Q U J M M O K W ^ _ M K Z ] X V Q F R \ O D L S H S J O U J S I F T f T F O T N \ b n J K [ W S K M T J A ; @ P T L C E ? K R Z > \ ` L U M L B ` V ` ^ G L M P B O K K K L N U M R H N R D S S A M J C N N E R = V U H V Y = M \ I = L K a V J @ Q [ \ J E Z ` E Q M V U N R B P e Z Q [ G M Q W C [ U C F L > _ I A B O F E M ? G U I [ J R T S G < O Z K K X G H E C B Y T G W O R K I f ] [ N M a I b H K L ^ S W H P N P O R N ] V < F A R ? [ O \ J P ^ K S S Z F U R _ W ] M _ L ^ T [ S U P M F J E 3 J I E J ] ? Q S B f J T O M I D P Q O E X N X ` Y I V S X S W L D [ G H L S = j N A D ` R ; ? G X E N K S X T N U O U J P \ K ; X B P c S T K 9 K R X K H F c Q E ? K P M @ N P W X S S O G N N O P G X U G N M C a R T J R \ S K 9 N V R V ^ R D A L a K M Z Y O 4 T O U Y V M Q P O Q X [ M W L W H T P T \ K G G L M D L H L H A X [ T T V > L Z b P J P F O @ R Q \ Q F D W L I P V R \ R d [ J O E X M > R Z R O R N X E A J P U G T _ W P T Q K K H L M Z I Q N \ J U E I [ V [ H Z Q \ L Q L = P K K M W ? V Z N W L G E U C I L M \ @ T O D E W T O O P G M T Z L L T M K \ H I M E \ P \ @ B E Q R N H D O J _ W V X _ L U G Q R V ? S H R ` ? a I T @ < I V W