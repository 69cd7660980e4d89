SIMPLE  =                    T                                                  BITPIX  =                   16                                                  NAXIS   =                    2                                                  NAXIS1  =                   96                                                  NAXIS2  =                   72                                                  EXPTIME =                   60                                                  DATE-OBS= '2027-01-06T21:05:25'                                                 END                                                                                                                                                                                                                                                                                                                                                                                                                                                                                                                                                                                                                                                                                                                                                                                                                                                                                                                                                                                                                                                                                                                                                                                                                                                                                                                                                                                                                                                                                                                                                                                                                                                                                                                                                                                                                                                                                                                                                                                                                                                                                                                                                                                                                                                                                                                                                                                                              B N T P I C Q X U X N > W b F Z Z 1 C N Y _ \ U J ; Z R E h L a N I D _ U N K C ? W W [ o ; ^ V e J J N Z W J R W I P T O Z @ S V 9 J I P d L Y L N [ 2 X Z = \ S d M O Y ] O O > C N K I H J Q N O A J A W N L G I T M Q d M X M L K K ; D U O L D Q E S Z C R J O R J S I F a = O L : P I N J D K L ] D P T J M W : 9 N S b L P O R O = N @ L G K \ d I C X J < R Z e I K I F F K N : L A Q S S ] O M V X E Q \ > X = T Y W L J W [ B X = W V H V Q 9 W E > C Y Q T a I U \ L O L F Q d G N _ [ W B ^ g c M Y G N = = M A W A I N I T Y G Q [ J Y Y Q V c C X : _ G F L Y R H S A R V O I = = M [ O V B C G Q D V 6 B O I 6 C \ U C [ S I P W G V Z C ] P G R U A W N G ` K O R K A N T O B A T N X ? R J D A K A T N X R N G ` 2 M F A J S Y > M d N Q b J X Q M Y h O L H T L P C d K A > T L 5 H = L T E S J R H S N Z S N O S N N Q _ G R J I > K N U X M 7 > Q N I S X b ] S Z T V c I T N _ N V M P @ V R T a ; B M U M R M O q Z G _ F \ S _ L O X U Q c > G L e e R d F S A X > W H G L B G V Q R O F a S D U S D M R [ A P Y \ M P X O V M [ @ @ X Y Z R X R Q P V R D d f N M [ 6 U ^ X N S ? G > L 9 Y W n b X W F N K N ^ L \ G _ I H C [ ] I 6 Z B g Q S G J M H T a ^ X ] > = I Z ^ U > M Y L I T V V M M X F S d N T I _ E I L D P M L \ 8 R U 5 F M : G E N S < J O Y X ' W U C @ T V ] @ E h Z K D N K R I M G H S M X B Y Y O M S W [ W H > L ] K > ? L b i F P W 7 \ Q E ? [ W K d I ^ W J u g L H Q N H M [ Q _ O V D W P N V E X M K M R H S C H Q F A I [ E P = P V I E > % V a C [ M O S H C F M N O < F J M M Q J @ S K Z L A G P M L J ? j Z : X K I V K Z V X E Z [ O ; N C T I B P S [ 9 J U N _ K N S _ W N 2 K _ J ] D P B D _ @ L Q J @ O < ` P = I 6 Q D J R S C Y S F F @ M b Q W J Z A G _ F K V @ P Y > o C L F T ? X R ? C V Z J J < < N \ @ Y > H R F O G P [ O f Y G E L F Q S N a H H X G > f L T X N V M O c k D C O J L O U @ O P T L g Y R H P \ K M J Q P P D K C ? 8 [ J K G U S h O I G H G C J C P A K @ e K O _ [ E W Q 9 [ d f U G O I I K S Q 7 K E P D D f O O R @ ; N K U B G I : Q G O : I F F B Z O Q : L U R S A I @ G c ` A F [ N \ D E J V L W W 9 e Z h G 9 D T ? c U i O Q S J I Y N F Z ^ T f H W R = 2 J Z J R B L K B _ \ V A \ 1 W 3 R H V V e Y H M M M U w ~ y e L 7 Z M I Q H n H I O P Y > S e L T \ H M F Z R N T L L G M E O S X ] G X V U > ^ ; O F Z K k N K M Y E I P W P ? o V G H P J T N Y L W T P X M N N Z N P _ O ] g R = @ B A W L V R K! ")#)" !  ^ Y I O T ` ] [ R a W Q m A 7 S P R [ V F A P _ G O a Q > X T T [ [ S B K [ 5 n J < S H U N S P e R C e ` H j W Y M N V M > 7 C O ` a N N \ ; ` M J Y T N U S < c M R V X I T O G F ~"1'~+~'~"@ ~ Q L D Y O T Q R P F P e M Z O S @ > U e S F o N M 5 X P e J Z R T Z @ R g S F < N U c ? e @ N L [ < 2 G A V \ P S T @ R > < T F L ] F I O P P R ` W H L P \ ] : a D R S E R M U _ ~#h+~2r+~#( ~ N M J h Q F Y C N V O R _ F c B a M W N U L @ d V W ] N G 6 K V J = W N E R 2 Z B R U Z L D c W L [ P F W Z M L A I D [ W Y W F d : V O E G U U a [ 4 I V L Z ^ I D B ` [ I S D D ~"<'w,H'7"  ~ 7 B O T U G K ? d e ? ] B D G A E I S B V X G O B Y P Z U T _ I ? R : O F : R C M _ _ G J H c E K > R ; ` N J N Y _ ^ W J K A F O V L X a V C X R R ] L V M G Z M G T N O Q G U L h ~" #B"\!  C T = M L A ` d T I L T N Q N B 4 Q j K J N R S R O Z Z ~ ~ ~ W P [ L b I < I W L T C V R T Q Z X I S U T H R P 0 > C R e a I U M D ? > = X J D M U H L Y [ T Z L W F L P C ] b D Y H r u ~ h R G E [ \ P I M Q J N O Q ] C A E [ [ F I S P U L B U c! "~$ "~!  l ` N Q C H K L ] Z i N T P L K _ W A O L P b @ Z U _ / J W ] I O ] ` U U R L V ? R H ^ B j T T @ V X U J D N \ Y [ h N V I L K > W R ] P I c U W C O P ? E X J R U Z B _ N > M J Q y"~)1-~)["~ ~ ? D X T _ A C R E Y L Q R K E G T < U M S ? O O L L ^ B M ] N V @ Z P L ] Y I H N < L K S e @ U D @ T ] B ] O L Z H I F _ I U S G G Y K c W Z Q L Y S ] K P F L 9 I Q K S N S H O ~$ ./5~. $  ~ D T P ] T X H J I [ U R I U [ O 9 U T I P b e D j L O N F F O U d 7 Q _ M [ J b Q X X Y g W [ V G R b K I Q P P S N L X A ` p S E U P C @ I Q T W U _ I R @ S C G E D ` ] Q M H [ u"~)2.D) "~ ~ ] F > 9 L L Q [ \ u ] G F G I N ] G Y I O D _ ] P @ L L X T Z Z U S Q A b G Q N C V L E F H ? C E Q K S M F T @ D G S i I Z G Y L R F V \ F U Q Q 5 R > Z X c M 7 O C F M P V 8 J \! "}#~"x!  Z S O J P L G ] M C Q V 4 J H L G G Q W A F C o Q X U N R K f Q D M ] D J Y S K O J M M @ N R @ Y k L P K ] O C C U P W 3 : ] A F ] Y K R c Q F M @ [ J I O K K U T R I ^ \ X ; J G J b { ~ ~ j E G ^ O a T K W ^ U U M P @ X Q O @ ] [ M D 7 d H ^ O O L : L P > < = U K 8 S N = J Q a I E N ^ E U N P O K C ` T N c V d _ B \ b Q J W T @ K Q X W N X X Z M M V R R ] T L F K Q R I O X ? N @ K X J ? K S P P N N P E P H O R @ L V d F > W O E g B V O ] P \ e g Y J V ? < I 7 I [ E : Z T I W h ? [ ] J f O T g U g V ; R [ [ [ F L H U C Q W ^ R L A O X V I = ` B O P L W @ ] S I R Z F F 1 = Q K N U L F ; E I F T M U S N J T F Y b Z W B R T N C D c I F ? E B T U V R M M N Q C a G S Y f 9 E S R R J U Q F Y C _ A K T L P D O K c I M R C P X e S T L e M 8 T W Q I \ Y a f L ^ K Z I K W @ R S U M R X H U ? M T Z D R U H V M Q Q Q T P C M L R N J D Q [ W ] B ] O E W F Q 7 L X N V E > R ? N K l T J > Q Z ^ V U L K M C k W G B Q H M 6 Q G R b P B < E @ D L c R 6 I Q U I R S L C N I E c S d ? P Z Z X I T H P I ? N T a I J E A Q Z V G C K O P < F > F E T G ] @ 2 L Y @ B K \ \ V M J X L I J D U G S A 7 F T K X \ G H G _ J \ \ A R V J D i L Q L T V C H F L \ F P K F M P O G \ G O K M [ N T g M H U K E \ a L P L K L ^ b G R K N P ^ 9 T N _ F F X T P [ W \ O B W H 7 V a K g Q ` M K ? T X E ` [ ^ I M Q > X Y P O J X c d T I ? V S \ \ L O K P J X M Q L Y U N D O > J K Y Q I h Z O Z V M h U X b : V C X 0 M b W J d J W F 7 Q L R X D L E i P A > P _ [ K Y C B > a H X K X 6 B N J ] T M W Z W E [ Q ` a B D O R C M M R Y I ] P W Y R A W K U g R M E [ g U A Q W L I L M S N C Q = M K P ; X R > X J 7 ] D B ? T J Y W F ? E W d @ ; M C L 9 J M H b U ] K a _ M O F Q [ H E M c C K E R F I S ; R Y L V N M P T Q ^ M S W X d K H X ` M L ^ C ; A _ I G r g Z B J K W C L a ^ @ X G ` Q e A I K ` A C K D S W a I M _ J N M P a 4 L ] G ^ : E G B > R c 9 X ? [ Q e J I F Q S ? R C \ K ` V D T K ] H Z U X ; N < L > J W B V J V V L R M S C M : ? Q Q A [ L S N X > Y P d T L X D U I ` E Z M : S b S K F \ I L I D @ ^ H S R N B X Y V ` J B ` L U L [ I ` a ? ^ M I Z ] O Q S M X Q 7 T T Z P E T g [ W I T G _ \ Y V I c X \ [ Y Q X P 9 m N H N U D H T K G M H B c U O U H L O V O > A Q ` F U J J R V A F H F = [ Q N T S K W F S C U b B P Y M K U K a ? S 8 W \ J E J V R R J ^ d F C M T M Q D O \ [ J c K _ O N ] H m L ? H G I < P b Y ] Y O K Q 8 T V E U Q M S L F V N ? N R : P _ S L [ ` W 4 T H ^ P F M ^ J H F A R R T Y \ E X 7 b D W A P ? < [ U F L h a Z S K C I ] T = J d H L P R F H X I A X V T S M L S 8 U O @ J G A P K S G [ 5 G F S S N A < W M G @ G I ^ T V C U Z P L N P U 8 D P G Q L U I V V : ] a T K D F > K H b P ] 9 F N Z Z o @ Y T L U ^ ^ F L Y F I O X P C N U Z I Z C L M W Z N T c F W S Y T M H V > I E O K J @ K I [ G a L ^ H V = b G K U = L S [ S D V U X ` ^ V d _ ; c S T D H [ F I o K E K L R B ` Q 8 U ] ] R [ W Q M N a S A B ` 6 V Z 7 ? T L : K A F < J S b Q J C < E d N X M ` _ Z A Q N ? R ] 7 K e S V : N M N W a C = M K T D Q N S I A F O I I J O Q H L M R I 5 W L O R P d U b V U E A ] O L H J F > ] a Y X C L J U [ a < H < L H B [ Q M D W F U O R ; Q P 9 I \ \ > N @ ] Q M J P J _ B Q M G E V R R T N N U X = M K b V U U K B G [ P Q W \ 9 X W P D T J M Z U T ` R S Q L C G K N U i a H Q K M P T P a J F H E O E P H C \ ] R P S L a M D E b b R > K M C M R P ] R O [ G > l L M Y U F P b = Y M G ^ U T T L b R G I A K g U P D W M I 6 > T C N O L P A Q 5 ] 8 U J < F j X L e ^ S G ^ L h O T P [ S U T ? A a E ` Q F L P G Q S L W S K U V J O W R X N < N O S J N H X _ W M V L B M B L > ` 6 Z U O ] G U O H T L F ^ \ J N V Q S 8 G C D J . < ` K T a [ X W ` \ Z ` S [ [ W N U E K ; J S C Q M U _ O N @ W E 3 S Y K K I J O \ X b M G N N A I O [ : B J 3 N F U ; V ; d N O ` ^ V W O M R O e u H 8 > O = F ? U ^ Q J P L U F c A c Q = M V A S B \ X \ B T C Y / j ` \ J [ _ O I A V J X S G B U I U K N F 9 U L K J S K @ Y Y U R D V V d D L L N D Q G G R X R L O S R M S V ; L a ~ ~ ~ e = I S 0 L J B H U 6 S Q Q H R K Z 6 Z K M U Q 4 S T ] M O a O C R ] N L P Q V _ g Y I O U E K P T N K S Y [ M c \ d [ M > R N I S ^ R S D M K Q B C J R U U M I C = R M F C K ^ Q @ c! "l#~"N!  h M X _ H X N Z Z F D U P P P T R Z [ K G H a G T X P > H Q S O H E ` P [ ? N T D R R K C [ R ? U G J M ] _ v ~ ~ [ g X I @ O D V I O S K W J [ V R Y @ N J A \ J Z n T N W P T f ] {"F(~,~(~"b ~ ] \ Z R Q D S Y N N K Q V ] 9 X ; c L U E M > : M U V S o 8 J P C Y N B J f R P > R S X ] V H O V V E \ ~" # "  ~ ] S ] S 6 Q ] W U O : V A Z Q ? * N U S G W S ^ B W N e \ E = ] ~#g,~3~- #~ ~ R G A ? Q T T A T H > c I D [ T B V H M E U H 2 C Y T R G A T L M B y [ W U R X < D X L V L O I W Q W ~!~'!*~&~"  r [ V _ E J U H d T N P < Z e C T X @ D P V N O N K C ] D L D H ~"o( ,M(&"x ~ M T W S R S P J L D N X U O = = Q K R V f P G \ X F J b X A j P M C Q = E J B L C E Y \ ` U Z ] \ A V ~# *~0k*~#  ~ E J a \ M L L < a O X E K \ V Z U J Y D A _ E @ ? O B E B < a `! "E#z"n!  _ A c C 9 G S G S @ Z 5 V J d c L 5 N E f P P b T F X O ? E B h G Y V B F a E T U G N A E _ F ] O ; P < t" &~*~&~"  ~ G ] O B [ H R T b 1 d E O J A Q J H L C P Q Q L N b I D L N E T c ~ ~ ~ p G B N W W K E L X b E \ ` E O A O K e R E J Y L K @ S h c = D W 9 _ S Y \ Y S ` \ C E P L ] J m K R 8 9 f ~" # "  ~ c Y 0 L H T O M R R G J V Q J X R D N H J L H ^ C W M W P L J D U g T Y D L H J O \ R W N W ` < ] T [ R B A ? G Y V I L M T F X E R Z T P I V C L T H D F Q I L M Z B W B W B Q V V W \ | ~ ~ L I E R A H Q A T d _ < N ? I T [ K @ B ] ` C K I S B F 9 : b K F Y P V K I 5 V > f K W a L X P N ` Q R X ] Z A O [ H > I D N F U @ K N ^ I W \ Y A ; P I K K h P W Q Q N O / Q O R \ ; O U O h S \ M X T M B T J G W i O C S R N ? R I I ; ] Y ; = R S [ d O A ` E J P e Y P J N X 7 L O 8 P V V K Q O _ A E K N S K Q R ? Z M B C 3 E b M V [ J 8 Q k P 9 Y O S V C W T O S 9 N f B D O O [ N I T F > Q Q F X M K K Y T [ Z I M B H F X O ? H \ N g K W D Z R K @ F b ^ B K 7 I H ^ C R H W Z U H N B Q N V V D S F G N A F K Y H P = X D ] L : = @ M S O V p D T H O M S J C 8 J N 9 \ G [ J o ; N c M T P Y M O O B ] 8 L 3 M Q N N O ; F b Z P G 6 : \ O c Y ` J M J a 9 O C N G N S T 9 O f T J J I O B _ K U I A S X ? 9 Y ` L . F X K O U X N H T [ E Y \ I R S L P X m L S J U J K U K c U 9 = Y V S ^ V R I H ` E h C Q ^ L > 7 C V O L X O U F Y Q N [ g W J T O 8 H L F [ e R M ] O i Q R 9 E Q [ ` @ P P W d \ R N @ T S A W M Z K Y D P P W A Q X Y Z U Q N M 7 L M ] 4 @ W L T R N B \ O Q L [ a = Y M ` W K D V I P N = ^ B ` W O T 4 G [ J O T R J R U L B S T U D C Y B W D N N ` Q W K K ] _ R E F ] W V g B V H H k O J < K O B 8 L > U X T \ N h S ; Q 9 K \ I I F n U Q N U I K K A Q S b A c B R M I S L m T o J ` M V 4 P P I S 8 E @ M O U e M W 4 U N i E Q V ; M A \ V K ] V F E C M L P Q J Q Q N R W E J D = P < Y : Y Q ] X O B R S E W [ h Q O M Y I R e S R W B V U ] E 7 _ O O M ; = T F N S L @ @ F X I P T M P G O [ U Y R M S S D E X L Q K B N V f B Q Q K M J G M ^ P C 7 h I L O J C W Q S A P D T j Z [ P P T T b Q L U L T I D Z ^ f P O ^ R F E G S ^ D Z _ F P d _ Z M : B I O L b T N L K Q ^ J K P P V _ G O a S W b B S E 9 K ^ [ T C L ) Y A L D W M M Q G I _ I T ^ C E I W V P ^ O Q E Q ; I Z V W Y ^ 7 Z F i M J h Y ` Z U X P T ] U D U M Q > 7 E E L I Z X \ : J P = E L U S R a i G K M S Z L J O [ O Q Q G P E H d Q e L < Y ^ _ J M L L ] ? N W @ ` F \ W K C F . P O V E [ Q R V Q P @ A Y 9 N N > V \ V K Y C S = N X Q @ I R W ^ J M Y O > 8 = O \ W T H K C Q S Z e U M B [ S B ` X K K Z J S C l G O B B K X O J B b C Y F H K M I Q Q E I [ V A ` R L N M F T R O N P < G D O 9 U U T L K [ M H b ` M Q M O G F H P P L ] N T ] V Y I C T H H U S Y V [ C W [ G Q V W = ? Z D U M P b J Z Y J H L Q ; \ 4 G a _ D C Z W S 5 ? a N P K J P E Y _ L = W _ D e U B Q A D = [ \ X Y 9 S ] S V Q Y R L D B N D Q T I M W Z X X = Q ` R R ; B C U R b S S ` E G U A j L T Q E Y h B S I [ J J ? Q B m Q K R M J @ J P D U > ? G Z F J P F e O P N I X W > W L I F E K G G B ] B L L R [ C Y d R P V K L O ] @ ` ? P B X Q ? ; _ X c L R J W P J L Z P \ Z L M K O I N K O P G Z K 7 O D [ \ ] R : D @ P [ < S X K I V J b T H P @ O D ? W H O ? K P ? N Z X Z I W U F [ : q ? A L N P g P ^ ? Q _ : W 8 h Y R U O B N J X ` M 3 G ^ M ^ G H E Q ] \ E e @ M K 9 ^ > S E K g A \ C X E W ` X 9 K I ] Q X G Z I L L U C S S [ G e G U ^ 3 I E V Q U F u X K O _ ? G D N Y U P L D V Q G E > R = F M Z V 8 O V S S T I 5 : = : O L E U m ^ ] I B F s J d T W h ; Y C i T L A R S C ^ ` N W Z L H F J \ L [ E Z H ] K = N F ; T ] H \ X F P G U U < j N Y X < Z V = Q Q L @ B R N ? P V S E U T N K O Z O R F J F R O [ k S Q Q = P V N Y P L T H E F [ Y F [ Y F ` R F D M ? @ A P N [ E Y B C R L P S I O Y g E S E V ^ K L G E @ U P D K O R I K L ? O < e Y [ C = \ Q J : ] D M V I ] B H M J M c e [ T Q I R M ^ h D H H H P N a O M ? L D M ] K M F = D \ J F W F 9 S Q W F b V V W W M N b F E S W ? H Q = T R O M M \ ` U [ N N V Q X ` ] Z B M W Q B U T E N ? H Q P W M B : I k S P U = U I D K Q E K L O X Q O _ ` @ ] K O L J I P ^ D Y ] _ M W @ M h X F J e f 9 O F L J H P J 7 P S J 9 B 2 N Q 6 G ] : C 5 L S = I B K T U X [ T W e H K Y N A S A ? H J c C D A G [ L S J < N \ J [ M E \ g [ C F ` D N \ = ? V \ Y [ N g H L M U [ G X 1 Y C M K F I L R K M U F U Q S G T E O \ D L l - ^ d ` D Y E F C H Z G ^ O d O T D N _ i : N C < ? > 8 ? X K W 7 P M K B K P K E J N S V L E / M H I e P 5 V O Z K F F G I F ^ [ _ J V C P R T H N f R c c O M T Q I O E S H ` X > Z v G O F X d S F V P W E C O F M U O i G V B P = ` T ] a L O 8 D B > V G k B C X V Z [ N P R P > O R c G F Z N @ Q S N _ M B D a H X W P b S O 6 ` Y 3 L F F H I P D G Q @ B U T N b J @ 6 B K L [ h 9 ^ R ] K G B @ Q Q H Q N ^ Y D _ A ? [ S 7 \ K C V ? U M @ D H X b N T D V @ \ V S E b b P : P T B R S B L ? Q C Q M O P D P [ S N V M B M R 7 E > U 9 D > _ L _ T L O O Z J b @ H K V ; B M H 7 > T L 9 O 8 T C W N S K U Z V E V M i U E L X K O J M > Q I I T S H V g J S L H V > K W