SIMPLE  =                    T                                                  BITPIX  =                   16                                                  NAXIS   =                    2                                                  NAXIS1  =                   60                                                  NAXIS2  =                   44                                                  EXPTIME =                  120                                                  DATE-OBS= '2027-01-06T21:02:05'                                                 END                                                                                                                                                                                                                                                                                                                                                                                                                                                                                                                                                                                                                                                                                                                                                                                                                                                                                                                                                                                                                                                                                                                                                                                                                                                                                                                                                                                                                                                                                                                                                                                                                                                                                                                                                                                                                                                                                                                                                                                                                                                                                                                                                                                                                                                                                                                                                                                                              L E P G S G B a E K 9 M N R U [ G s X \ U [ g N L M D 9 v ? U V ^ V X L W I I = O M a d B = Q . = F K O R a G K G b S S ] C I W W R G 5 I = V U Z \ Z H < Q ? F F 9 Q i P O J \ G U V I O T _ W y X a H 9 B A J @ V O S U L T > G ? Y = V X O I _ C a U R D U d > j K N [ K a N U J N Y L E C 6 S g X K X P Q f a ) X W : ^ L 9 F < _ X T K P _ L B M Q M P G \ \ ` c L K J H 8 ^ n A O I M U b G F X 4 7 C N S Y [ K D J P V X Z 3 S _ F K I N R Y ] b Z L W F \ \ S N Y F L T K [ [ b N O J K 9 ` j Q ^ J ? S F H T ? G R 4 @ @ V Q ] J T R J E Q Y P b b J T E [ Y \ Q J = T K R e R B X S ^ N C ; C G M ] G R W H P G S A C A S \ L R E ] H A U O Y N N G L M ? I L O O A a i Y N L V S G T Q J P X M Q 6 Q v V J Q J M O I H Y T P ^ [ A O 8 N V U I Y L C f @ P J M F A \ O W L J C B Y U U P C H ^ ^ R B G T T R S E I U X U Q P @ P H F \ G i = V 5 L Z \ J W S N C _ F J O I I 6 P I K Q L K T \ G L H S F Q X M \ Y J D T V R R T F Y O W \ G W c [ A j B O = V H M J = [ 4 Q ` D Q H M b 6 P Q U T C M B P K K W c 2 @ S C c M N Y P B O a X c S K @ f P H K S H V A ; W R v ~ ~ ^ : J Q F R W I Y W M ` R U _ T Q I D U G Q U m d T M D N ^ V R V Z L y G N > ; < D D S Y V I < c ( N - 8 O < o! " "s" !  x E O X X F X a ^ R I s U Q O b Q Z G ^ g Q b z ~ ~ ~ ~ R Y O J = S V L G A J K E 4 O L T J D F M B ] W U r!&$ )~,o)~$Z!0 k < L A I ? H V L W W o C \ E Z F \ ] 7 I j! " # "~!d ~ R N U H K \ U F S N D _ 9 Y E P T I J F H Y h H ~"~+c;,CQ; +X"~ ~ _ Q A Z ^ > F W ` G I I S G I Y P K F ^! #f(7,5*8% !~ ~ \ S Q ^ I [ Q W T Y H H p Z = B @ ] P S P B R! $L2\K Y"J~1~$~ ~ M N W R I Q J N ^ ; X M \ J S V M Y F ~" ( 3~? 9~,y#E ~ ] T K = [ G P P Q G F : ^ P : B c ] Z ? V L Z ~$ 0JFmT F~0%$  ~ ^ Q ? g \ ^ C M U P T : H V T X J L P {"e*~<VK Dc1Q$~!  d D G D E J J H J S W : J V a G Y U F _ [ Y \ ~" ( 3 8~2~( "  ~ K N d H O F M L W 4 B J E J [ Z S F P ~" (~6~B = . #~ ~ j R \ D U b H L ] T > P R R W W f B J C I G O ^ ~"~%e'a%~"m ~ L K D W K W F > S V < b h : M M M Z R Y f! $ *y/~-!&;"  ~ S R F G 9 E A o K L K W V U Z X ? U < Q B a O E m ~! !T!1 ~ e R \ I O W C 5 W F E O K K U h D Z [ Q L N ~!M"~$ #~!~ ~ Y Q I I ' > T d T G [ N T k N K L V P Y [ J D W ] U ` l l Y T ` U ] E ? B A L Q O K J \ R A S H U ] Z G I ] ~ ~!  ~ { Z R u b O X K V ] T _ W U R ; 3 D F L J [ b T X L [ X < [ E ] H O V P E Z G S : B W R V J < R Y [ P b O Z M U = D Q N F X P J W K > Y 4 c e K ` 8 E P C S U R Z R > I E R H S F O < B W W R R O Z J j [ Z ? R a ] L g Q Q Y L V T O : N A E K D l l C h L F M T 7 a _ \ H N = Y J X ? Q _ h T L X S H A E Q Q S ` u A T @ 9 = f H U [ g Z a _ g L X B ^ X F F ` S N R T = R X K T Q B G [ E I \ V E H 8 g J W X W F ` J e S > U U R < T G O F Q K L S R N L K K E R D G K M U V N 8 a N H Y I H 7 Z E S 7 I Q A V e M 3 S T Y a P U 9 f M A P ? = L U 9 T Z I _ F U F ] T W M 2 C i V G A Q G Y E R ; a S X X S M Q Q K D : Z D D , a F ^ R ^ ~ ~ ~ ~ \ L V Y Q Q G [ N X a R V L A L G V H F ? G S [ > U D U P P D W a P ^ b N A R _ O Q B A L s 5 T V N ` P A e o!""~#~#f!~ ~ [ Z C N J V d Q I W d L @ : J N J Q P O Z \ V ? P F Q 9 J M I S ? H Q S I S T B X W O J V @ [ K Q S \ 9 b! #~* /~-e'S"  ~ X I G R J Q _ Q D I O T S W N [ L X V Q T _ U ] S U R Y B _ T i A D B P E ? T N N a Z a M V [ \ d Z Y f" (~7~EQ@~0~% !  G J Y W J ] Y R Z d B ^ P I W G O Y W U H T M W b h N ; n H Y [ T , P @ Y = X ? ? M F A K U A Q j g / ~"k+ @ R L~6 &t!  ` Q O @ ; O U \ : V S ? P C M H J \ K \ R J = g O I E U T G ? A R V S S M K R 7 X 0 O 2 O a L O J I L ~" ( 7~ENA 1 % !  S P Y F 9 O K < < P F J M [ S H [ O M h H P E O ^ H [ C @ N M 5 R P ? ^ M @ S R M N H C ` W _ [ S Q [ U! #~* /~-~' "  | S a E R L V Y > 2 \ X < H Q X J M H ; a O V O D G F ^ V H R B T @ K N U H I C N U ] Y W C H W I L O [ L ~! "~$ #Q!~ ~ d F A Q Y @ P V K N O c I ` : E L M I c ? : Y ` K N L I A X F ^ ] N [ V ` ? A B U = [ R J : U O E ? C N V o ` ~ ~ ~ y R I \ H _ D H a I D S U c M ^ I M > N K P T H U 8 _ F J H G T N V X U Z d P O 3 Q @ N H N 4 E N Z ^ c @ Y : J U U g F e < ; ] Z _ N N K G M [ e S V N Z H [ M X r C 4 T U K A Z 9 F 9 X M Y R W _ T U > H Q K ^ ; K L L A H J U E M P G G G g W [ K L N . T Q [ Q H Z ^ U V F > _ F T C 5 K P E J 6 D E 7 B [ A F i a Y E S N @ D > ` G Q ? C F j K G ^ ^ M T L F g G a V Q Z ; S C I b ? E B [ Y 2 C U h J V C s G N P J B g V D ` _ X Q K 2 N _ R T D B C O Z U B G Y 4 S ^ S S ^ I I D _ D V V 8 O b Y @ ; ^ N [ Q C C F g P Q d Z R X @ W N L P > J L O O V : C L = V < U ) F < P Z ? Q X M O H Y \ [ S O S h R Z U H F F Y C G A W > A D d C N U d \ R G T M R L D A L Y 6 Z K R U ^ Q U S V > K E Y X O F N X j X X : j ? U R J F b Q K Y P V M b [ J X Q A D @ W P S T Q N B @ Y Y T ^ O I Z > K B K U V d I F Q h ] S H P Y O ] U \ B C a ? _ _ a < X U I ? ] N ] O V O > E c G < @ c B C N m L M F O W [ Y \ J O E U G L U a _ J e G T Y : U O L S E L ? P f S Z P S B C X M R F V I R F 7 J D K G Y > H D U A P D K : W @ M b Q Z J L P U U Z E O L O P Q c H B S @ [ D P Z \ O O O [ F Q H R Q Q V [ K Q 8 ; R R T A L @ Q W S S g \ a > J B I \ E g F G Y E < R : U C N V Z N Y N S S @ P Q 3 I L B R T O O F E W 7 ^ W [ d K I E e O M 2 D G > S ] I 8 A D F I B L Z R < B Q W V N V I Z ? S P Z J E J U [ Q A Z Y H S b D W K I B R O D D W C _ Q G @ H l R V : _ Z R , X G N ^ R Y 9 M Z Q c K _ R T F \ [ X K Y T W S j N \ P _ J A i R O I C b M V D j H ; T V K [ E X P V S Z Q M G C A R S M U H M J Y M _ [ D U V J ; R S H D N Y f A Y