SIMPLE  =                    T                                                  BITPIX  =                   16                                                  NAXIS   =                    2                                                  NAXIS1  =                   96                                                  NAXIS2  =                   72                                                  EXPTIME =                   60                                                  DATE-OBS= '2027-01-06T21:02:10'                                                 END                                                                                                                                                                                                                                                                                                                                                                                                                                                                                                                                                                                                                                                                                                                                                                                                                                                                                                                                                                                                                                                                                                                                                                                                                                                                                                                                                                                                                                                                                                                                                                                                                                                                                                                                                                                                                                                                                                                                                                                                                                                                                                                                                                                                                                                                                                                                                                                                              H S J A S K N W O P Z P E D E L G Q V J \ U N T G P O J g O L U R D [ < E @ S J T Q ] N V N T ? c W H : > c Y Q R Y 6 _ d Q H W P N D W W I ? T P A P X J 2 W J E L Q U \ D A ] S = p d E E L I X d V K M Q a J G P 9 L I N A a I K 8 O H R ` X \ = O T S Y M X G S E H J I Y [ R N S ; K ? Q Y G O i I R H H K I ] N N Y Y J J F B g T I M M R 6 ] I W F ` U V L ? D Q Q P X C P E N E E W O T F U Q X R C F P J V ] = Q a L I H Q S F J T c W N R ] T Z S J Y X Z J G I @ < Q @ Z Q R L ^ O H M N 5 M ` K Q O T k P B Z @ R R J L T T S M c S X Z 6 N G A Q K L E H 8 L T F J H B V N K F g H @ U V K D P U W > H V J U > L H W Y N M T G T B D Z A T \ Y J G H V I X R H X S C P N T ? R D B a D F O R M _ N T X T J H K a T ] W O R O e C B B J > S I a U S F C V O Y M > H C K M P T T a H : [ F R I S U J ^ V P H X W W \ K Y K T N A c P I G U C P L Y Q P E H C M K R P X R d S ^ Z M T L S K R K O O J W W > R P > S N B R ] T G \ L O M F F E V R M C L M e [ K b L M J L Y L O N A P B F W ? F X U D O M [ X R W L ^ J A F O E ` [ C ] O D P M X [ F P P N O J ] M I I H B Q 8 K Q S S Y @ > Z O d E E P U T V Y Q L U U I X M D P = B R \ T R e H K L a < S I > \ Y N Q a N M Y O O [ _ C ] < C P > I M \ X Q \ E T V W ] > a M D K P Q P ^ O N b X X G B A T P I J I E I Q S ` R U M P X D K C O @ B U N D U G L B O = P O D 4 G M U b K ^ N M T I S S d = P [ M U A S E G N @ Y B R U S ] V R T < P L k V L N Q D V = K Y ? R T a 6 U B J R Z \ k V C H F C R [ I E 4 H M N Y Q P R c T _ d Z N J I W V O E \ Q 1 V V V R R U D E H I 9 X E L E < W V N W X T Q M L A N ^ O > J Q K W @ T Q P c Y L P ` L _ G V N E X R T Q X B I K d V X J P C c I C H N O K L M N G X O P B G ^ L K U I R T J K B J O \ E M W T L L Y A K \ G S P F I < V 8 ; ` Q ` F I ; M P H \ P J Z b W W [ R M I U R Y N A S S X B b E 8 P F M a Q ^ W E b X N H 8 I T _ I c S ^ d U R O L H A M C < N K W Q D ^ 8 L R < R I ` Q L E S L L M ] Z M L D P ; Y < o e Q P W R E \ f N M E [ M O M ^ i Z K W T 3 U P Y [ S Z _ I T _ E G B R U G K Y K I G P ] ? R J J ^ [ Q T P O P D R Q M H L U ; Z W T d R T = F P < R H L P ^ L Q T S T [ ^ W Z V \ E @ Q i ~! ! !  ~ S _ T d < R G V M Y 7 ] C N S ? T ` K U ; R V C U I S M Q ? G > W Q N W c l i p G O Q K [ D A E N Z a D L G R H E G ? ^ M R b N J N Z I G I D K K _ L g E C G > [ L Q = = M J F Z S ~!S"e#S"~!/ ~ X V [ [ H M U G L R T R K ? C C M F J S Z X V O K \ B D d G Q L R Q ~! !>!  ~ Y Q T F X F Q X I F J E [ K N J U M M N E A Q S P L W L U J W [ A Q U V K \ \ > R R C J U h M Q W ] ~"~& ( &""~!  a L = G T G S H M K P = K G W M > J U U R F K = P D U [ @ S H U R ~!~# $T#%!~ ~ R N [ V M = Y K B U W H S O W N K V E J W F K ^ J a O V T P K Y D H D M \ ? K Q Q H ] 8 Q V L K i! #r'~*~( #~!& ^ J I J ? R L P ] R ? F I W W B N C E C ` B > P M D e N N B : O u! #$'~)~'k#S!  i G [ N L W X O D [ N I A F Y U ; O 6 U K S M h Q J F Q @ L \ : < ` T U \ [ L ] Y G R V 7 I H Q Y ~"~& '~& "~!  Z F A Q Y D \ L S G W P M Q Q S H P W P Y Y Z L P A g Q P O < M `!>$U)~- )h$/!" z H Q \ C T L Q c T J F B A S E I X = N P X f ~ i R h K T U ; @ A I I @ R L V c g L K O C X @ P U v!A"~#W"~!, ~ R X J K O P B M L S \ [ Q Z X ; a M L N N _ X X N N M U [ Y M K ^! #<'K*V'U#u!  d I O C ? ] O U \ S X ` U V T N F T I Q g ~!7!~!8 ~ V \ P C R \ T S Z V Y H X G S K _ S ? ` M T O P |! ! !  ~ c W X L L Q P K V M V ] J e Z H H Y C I P V W ? c P I H C D L X H Y {!~#L$B#W!~ ~ g U U K N V Q N H J I B S O G C M Y I S ~!~$[%~$+"  ~ X R G ` N D R P G I R T T K J E J U P W K M b P _ ^ F T W D L K H L a T M D [ \ F G R J L L W @ b E T V [ @ O V R ^ I ? K c k ~! !7!  ~ _ \ Z ] 9 P X V R R X W N Z H @ B R \ U v!)$ )P,~)~$E!  t N X T Q O ; d G N P 8 K I P F 1 A < \ T T P M Q 5 T H b Q F 9 X R R Q M \ D Y [ O Y ? B d ? @ L R O R T L P ? R M H L M C C K h e d Y F P U S ^ e T [ V ? S S Z Z [ Q C N Z Y ~!~%~,~1 ,~%J!_ [ S ^ J G Z O L i [ K Q U Z G F U G W ? G e L > I K Y L @ @ X N R W T 5 _ T L Y R J Q H Z M b S E ] M D G S O P K ? \ I C K Q [ Z E Q J [ N U I R O O P E W V E V L N L P H H T k!-$ )~,s)v$ !( ` U > P N S 4 U I R J B M L S O S [ P T X M P D Q B C ` P Q K O I > H Q T Q Q S J W Q = \ a O ? I L O T N Z H O B Z I Y U Y I ? B ; G = \ @ D L W O X M O O R K O P O N B T N Q V ~" $ %[$9"  ~ K L O [ R i R Q O : G \ J ; R E C H f S Q ^ G I N [ D E C O M K H L L X Q D J W O \ K O I ] W Z ^ B E R L O J X ; O \ L J P > N K C K U Q Y D F A N @ Z h ? \ S Y L K S M I L Q F p ~!&!p!= ~ g V J ; F W N L V H Y V R P J S O R A B M I > M [ W A F A X Q = F ] Q K S V E G L R < Q N T X J D N V K Y D S I = M A V N [ Q G N I L B > H C b ] Q N 7 C c V Q H N N L X I A E > R P c W o i ` _ Q L N R T S J W S P @ A I M ^ S V J B f K K [ C b d L L Y [ P K Q N S Q ^ I K Q @ h A E S E S K Q W E U = W L V Z N G S O D V d J L D E W e N T U [ I P T O X Z F F Q L > F V K W S Y F U K M f F J U T X O O 9 V M l ? C T O R : R P C O R Y j ~ ~ ~ s h H Q O G 9 L N a N G B R B S D Z D J Q M P H \ T I G E X [ c P E g G N j j W ] U N P T W \ T ; ^ H L \ E a a F W @ ^ C X M ; O [ I N ; B a [ Q X > Q P = a M F G F I G R [ I M M K y! !~" !~ ~ Z O Y B N Z 9 M U F N O U Z J ^ I T R [ > S G ] U L N E S A G F d L O ~ ~!  ~ _ I \ X h R Q Y O Y T = O H : L J Y L G X B N c V F M R \ C N Y J Q R U S N J J X A _ V N = _ D M D ` ~!|#M$~#~!~ ~ K U M W M C Y X > H ] Q [ [ J [ V B Q F N I K d 8 \ A M R D ? O J ~! " "m" !  } U M J ? ] ` : N C ^ Z W I B ? I 3 [ ` N @ E / ? V E V D I K L O T Y 6 F T Z U B Q T N Q P C O A K ~" $H%~$~"  ~ \ J I T a H S \ Q [ Q G @ D _ E _ ` \ U P S X ] V Z a C D < ^ U W ~" $ %R$a"  ~ V @ K T Y Q [ @ O ? O F U K W X Y P R L D H Y W V L a Q P K M N Q P T C > F Y U H W C B > U [ O V ~!~#l$s#`!~ ~ I 7 R R D M \ P W j Y \ E K P R E T P N C d U W O I P V H M < S _! "z%~'R%h"w ~ X f S K G ` F ` Q ^ [ G B P P : S I : C P \ ^ P d g b Y g J F W [ N T F M X S b N Z W A [ A L H D g ~!~",!~!  h K K C _ U @ d ` = > ? D b B W Q R P U Z \ M P < J O Y S d R N T g ~" $ %~$\"  ~ A J E K U S F T O T V T R B ? M K @ Y Z f ~! !  ~ z Z L [ ] K > D 7 ^ E J ^ U D ` P D a I U H ? @ E p ~ ~ ~ g Z I T P N K X _ I R M D _ @ Z 7 N I G C T V F Y i M _ Q I 5 J H R \ r! " "}!~!  c U E I B R Q _ K Z V G L Q X U J M P E ` ~!""X# "a!$ ~ l > K H Q D R E T L J B = K O _ ^ G C M K N F < Q N Y L [ E W I O P ^ b H K a Z U Y [ M T T I ^ F R W T M L Q > D @ D O T B a ~ ~!  ~ ~ \ F W Q O E Z B b O U H ] U P [ Q P B T X ~"G% &~%N"M ~ R R F L K O ] h P S H G B R Y W W H _ I [ Q J [ S C R X W R \ G P ? c P T J L E K F W 3 = M O V A S P H F F X O X J _ C K ? ] A ^ t e ` A V V D M V B T : T V R N U G ^ Y U T Y `! # '*)=' # !  r H L ; e R \ ^ G H ? U N ? S B Q F O 1 < [ \ G S ? = Z K K N W P \ R J N K C Q E U K F V I ^ H d ^ E S [ T D F N Z A V W D K I Q B V A ` C T N D U V F I D T S W Z \ J D Z d O _ ~"j%,&~%/"~ ~ Q W U M W J Q L R : Q V G J R J ^ U \ V O S > N ] K D C F Q R Z < V O B J E B S N C C W Y [ W = c 6 Q T F R V W H W N V V M O F b M h N T Q K N S N U V W U P L L : X X R Q K U W r!-"T# "c!7 ~ Y H O _ H U G \ F [ K J H S F T W N X M X H N F 9 4 S K S I P S W U ` > @ E Y 6 [ a W V W \ E Y M O R [ ` P c X L I R X j \ T K d R G V H > I U I P _ T G Y ? P N Y S J Z V I X N _ ~ ~!  ~ ~ K X C C B H Z T U [ B K D > M \ L K V L W P l Y N T ] ^ B V L T B W \ M J 6 M Q Y T _ D > j Z M M Q X W P c ] R O ? D M N L T V R Z X Q Q O M J H M F T Q F K < W ^ T J a P U T V a F \ _ p x _ r H L R b A T G Q ` Y F h G Q E 9 [ _ C S j T @ 8 J V M I O Q M @ M _ 8 T V ] O X 9 a U F D P ^ X C U Q \ G D C L X N f S K S L ? U L V B O N G S F A C ^ H Q O R A P W \ Y I U I N U O W D C G H ? [ W a F G O Q ` b R P W U : D C O T P P O Y H W ^ W M ] I U U T L R Z F E ` H W T G 3 ? L S O U J T U l ` S [ U 6 [ U \ S P ^ W < K G K _ O @ ? F H \ b M P [ Q T M 7 T Q > M H Y @ 9 J Q N d \ M J \ O \ Q N T L [ M O N P D J V T O L I Y V W R _ p t M O V J S Y R [ Y F @ ? X _ L E N Q P M g ? ] X H _ I H Q H N = M Q > _ N U X V L F N O O J T J d D D S G C K M I = b N : E D V J U P R F P Q K G M H V O S T K R R H R Y S L I A P F R Q ~ ~! !  ~ b P H [ G R L ] M I d J N M S H Z R M O D R 5 @ T Q M G E V Y S P W P [ E L N G D N A P Z V O X ] P H \ Q I R X Z S M O L P O L F U L R W X ; R _ k P T I K d P C P P K = b G Y O N ~"#$~%~$\!~ ~ M W M [ N ` X G Z Z Z W _ \ T F d L M L 9 Q E X Q R H M J P ] Z Q W Y L G I R L J ] P K T P : A L R D R Q ] T F X I L R Y Z R W > W J R A M B F N P I W > X P X [ D e H H Q H W ~" 'J2 7~2 '~"  ~ Q U > N : Y ^ A O j \ c P E N X U P ] Q V W N K X N K I Q M B S J J @ M Q R a _ Q m ` i _ J M ] M C d B a C Z X : H ] @ 7 A _ V X @ M P T I C P K I W S O I C H F N P V ^ R ]! $m2 JZY Jh2/$d!  _ @ X \ T O ] F t F ^ V P K 9 I B M P E N W Q T W [ F ] Q J W R Q R P O G Z V ` w ~!  ~ } V P Q H < N ] H ? H Y W H N K P Q @ W V E L A M ? V L V G L H I H ^ R N P N B I F Q! %~8 YNl~X~8P%~!  d A U T D > J F W ^ ` D B 6 Q L [ N P T ? ] B V F D = Z W Q S M > [ O F N J i ~! "#"t" !  ~ Y S N K P ; K J N G I Y O Y T W M X Z J Y K Y B N [ N = ; Z L P A = C K P N g Q R! $_1~JwY~K~2 $<!  W g ? = 3 E H R W P O V H @ N j F F V \ > R Z N H ? W ^ D F ? S I P E c V Z f ~" $~%~$f"  ~ [ E K M Z O O F V Y Q g Q \ U e M a M R O G S T L O H c X L R I C K l @ I X K K E z" ( 1~8 1~'~"  x U K W I Q T M E 9 d N = X V H I U ` P E O C J Y D G R O Q F ? Y F h W F < Q X ~"~&1( &6"~!  f \ V h Q V E W K f ^ E J \ L d @ Q F D O d k t S C X U I J R P P V ` [ G h Y : Z d ~" $ %~$."  ~ c N R L \ J A L G A I P M ] V X U P ? T K E T T I P S T K E J L A S ` \ _ I N L ~" $~& $~"  ~ \ M X S U Z \ M ] P O Q O B O ; G L O [ } ~ ~ ~ ~ S F L a P C 8 M ? D X G Q A V e 9 _ ~ ~! !  ~ S M P G Q O Q P S X R M \ I K A ^ C V G O J A B K R F T F W J Q X O B \ G L I a P ~! "!"~" !  } a X ^ X I L W W I A T c \ R I Q ` L Q d ~! !~!  ~ m I M V N J K 7 L K W G V H N K Q P S _ [ U O E M [ R E M I O W J M X O F I T H D P T d Q O L X U Q O 9 H N @ R I W V H _ L P [ ` z ~!  ~ ~ R M L 5 T O T T C R S L E H B M < O I A k! !~" !Q!  c t [ ` ^ b _ f A T E V D Q K J 7 b R T Y G U S N S A ] T V \ O S C F D ` S L ] P O S Z b N G k L \ ? M b K N : O G ^ Z J M a K V R g L l ] V G H N F Y N N S L F U T B F V < C F L q ~! !o!  ~ u D R E G X L B N ] L O D O X ^ E O J K T S _ ] I @ U X ? Q h G X [ P J J > < J e ? G O Q T Z S O Q i C F V ] I W Y K U < H H G _ R h ] I K ] C H N W V > C S P R [ P d Z a K V [ I c ~ ~ ~ ~ r c K S W S J N i K Z F I F L O T ? T H U ^ D ` ? P F R : ] [ = C C C a E @ P P X Q P L ` Z T S H @ J G L H K K I O I P E K R G U ` R A H c D \ _ W \ T U I G Y F \ M S N \ U I O G V d B T [ k O T ] E T Y 7 G G X U [ C c I W J O H R c X Y R K O _ f F X 8 Q T M U _ T J M L W O Q E J L K U R Q J F H ` ] Q A Z F A W S _ U C E H ? U J \ ] \ Z o R K E N V L Q U Y T W l = P Y M P O M 6 K Z S ` O S D M S R G @ T C H D ; I K W | ~ ~ ~ } E E N T ^ Q L I M < V T G ` E R X J F K S < T S P V K R R L ] N V K U M = L ^ O F N S X V P M E f Y H J 3 I @ W V S E : M P W g M ] @ X X K ? ` V O Y Q E H F Q E D R O F T < J I Y ~!3"<#_"~!G ~ f U Q O P V ? L R S F S L [ P [ Y V X O K X G K 7 S e F E F S L E W = V R N M K G V R S ] V P M D M j J L L R @ E Y S D O F N N Z K G L Q A E I S Q V Y V U Q ? ] O K 2 M R J U r!%$ )~- )~$h!< f V N N T O Q N Y T S K I d ; Q O K E \ = A P Q > H R X K L J F ? K @ X E O L I ` ` [ W Q K K T O O [ ? F ` M X I U Q S P N E E I F A V M N X E G K O H g J H I G V J I Q A h b ~"k* 7 ? 7~* "x ~ F Z ? @ [ E B M L G I N M U Q V G Q E X T M Y ? V Z U L G P Z P O L Z O N N I H } u ~ y i \ F H E T C M H D N Z H T B U e h W J K P R P S > L P T ; L V S ? ; \ N B b E O W W ~#&-K>~Ia? - #& ~ S A F > @ U E D F O V O H L Y P Y P L Q @ U N Z J Q H E H O N H K X ` H ` X S \ ~!N!}!> ~ _ ^ H @ C P T R ] K I d O Z K ? P J L L O K M M K V R \ _ K S ] ^ G [ J [ H a R G Z ~"~)~7e? 6t)~"~ ~ U f N R X J I Y T ; H H K @ N 8 ? N O M \ S N P \ K C R \ C U L Z L 9 G J L O ~!D"|#p"d!- r Z S ? S R B U [ K A W X M O R N P [ D Q F S G I K L I P _ Y E ` T Y Z L Y V U O \ W!3$a)~- )~$ !  c X X S Z T R : S T K J G X @ F K J ^ U G T I N Q : F V M J S > J O V J Z [ O a ~!~#m$@#O!~ ~ P X F I P N [ A P _ O J F : [ S [ S I J Q P T _ _ J a F R > V N I O [ U H Q R R M \ ~!5"~#6"y!6 ~ \ I D F T N U M M K V C O N P G @ H D Z X P S Z Q L _ ^ S F D R M J L R [ ` Y [ w!%"~#_"~!7 ~ _ A Q X T X ? K d E C J \ X C [ F H Z > a ~ ~ x a X T M Q H L R a P M X Y N M E Q M ] W ~ ~ { l L L U ? H f Q R D ; G M A R L F ` O K [ C [ J Q W R S Z W b Q W P T O T > S V I P h ~!0!~!F ~ e f j R M @ ` R A Z c K F K N J R J H T J ~ ~! !  ~ U H P N L I O R [ O [ X C A X b N K R M e X S S Q G M G V N ? R 7 U @ C S D Q Y M Z X B Z P Q ] W N P C ] K D S I E U P = Z J O _ q w ~ v c i ] Q _ T L C R D A ^ U R D E J V P V I Z ~! !6!  ~ \ U V E N V C E K B O N 8 O I X H @ P \ C M U O U R E Z R T W K K [ F I b K W G P L M P A ` Y 1 Z J U N G D [ R I Z M F F O U ` Q X Z Q L M A P ? G V M K U G L ] Q Q I [ ; R H P Y q ~ ~! !  } V _ Y ] < S G e R L E ? L P Q Y S L V G S = U Y K R K E [ S \ X Z C < ? H L \ A F c H U W C M L O P E D N G M I I G U E U 9 M M L ] F S Y U C B K 9 @ H X K a F D b R R C G G ] B X P m s ~ ~ _ J \ ] Z J J C O = E O C a E U O 8 N I M P Q ] T L D L Y N C Z Q S M N U @ N O D Z O L H S L V O Z ] ? > K V O F M ] W F F X S T F N X J m E O V L O 9 O L N L S B _ V N Z R ; S d I N X W V S Y Q W [ C P O H ^ Z N M Z 6 ^ V B T : E g H G : T M O X H ` M X 8 N Y S 7 U g E ^ I M H K I N W K C Z @ Y U Q E D J \ Y Q E e X H M K _ \ a S X H T J D 5 E V B I S b Q H D @ c K A M T L i S ^ ] H c W L F b W T N = U X T O ` ] A B V E \ U U G L G C T P M Q A L J Y @ S Z D X Q b K S \ S F Y E T N @ b O H T S B D R K Q S U W D O B E R Z T [ S @ L @ I Q P ? V g M O C P H J E R ] G Q Y D P ; Q Q J M I Y U K I P = W @ P R M J ] G M i S O U W W F U R R P K G L D ^ g G R V I _ > I T W C F ? N ` I S e W M ` R X ] I X N U I ^ L D W T S O P P ? L ? M ^ P E H M [ ` J H G S Y l R ` V O E B I P O E L N V X E @ R K ` R D R R R L @ P P X Q Y O H E > B C D J Q M M R R M \ I N M D [ A J = ` ^ R 9 O I T W Q L I O R T N ] @ G Q 8 S L U V _ @ M ] M P U ] W O N @ 8 ; F R X D L I F F T V Q F D F D N G T J S U T P ? F B P G J W N ? b I N J ^ T E ` U Q F A 7