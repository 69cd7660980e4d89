SIMPLE  =                    T                                                  BITPIX  =                   16                                                  NAXIS   =                    2                                                  NAXIS1  =                   96                                                  NAXIS2  =                   72                                                  EXPTIME =                   60                                                  DATE-OBS= '2027-01-06T21:04:20'                                                 END                                                                                                                                                                                                                                                                                                                                                                                                                                                                                                                                                                                                                                                                                                                                                                                                                                                                                                                                                                                                                                                                                                                                                                                                                                                                                                                                                                                                                                                                                                                                                                                                                                                                                                                                                                                                                                                                                                                                                                                                                                                                                                                                                                                                                                                                                                                                                                                                              L R G I U N @ B P C Q L = > D _ T S L K X O J Q M U ? S F W Y Q S H > V [ I V b V U J M B C B I \ S N Z a M H J F ` T M B F T H B > F Y g M G F M T Y U @ Y J S B R R U T J = C Y F W [ T Z I R J ] P [ Y L N L J O < J 4 S M M R L R ^ V D F U C @ H I K L T M Y Z Q V O Q M M G V K R = S I H H W V W X P K X 7 H H X N R N X C G P L D M B W P O K \ C G R K P N c O U C B K T @ W < L M K X B P C X E K G Y V Y P S T N X I K K S K P T = L P H Q V ` > O Z _ C ; C O I [ D E V ^ J f @ < P J T Q X R X W P Y O M A Q D [ V P U N I R Z [ W > I I e a J J V 2 _ C Z Q X D W I \ V K Z Q P I ? ^ O M Y ] I M X P V I E V M D W R N P P 4 S T S Y K M Y R U : ` T O P K J M B F Q < 9 U E @ N @ R [ G I M Q L S ^ B [ T E V O P C e H a Y C W K H O = A N P _ E N k J V B V ^ Z X a F M I N U H \ C V T G J Q V Q [ B Q H V E D [ U [ E R R L F T ] U E F E P L N J H M O 6 c L T [ Q > U ] N \ ^ 9 Q Y L V O Z Z K I H P N G I @ L Z T O H L U V P M G B M L Q D V V H U U Y [ U G M S < D ` R E M T T F U E O ; R [ X M Z M D D H R Z b Q J W D R J 9 K N M ^ L W S ^ B V P X R 8 S ; P G H H D G N > I T M O N O N \ W f P G K @ U C M O S H V N Q M G P I X P V A > ^ R I Y W L L H S Y R E U N P O T Y J ? C K B H S [ D M O V J P j [ V M E J L U O Y \ L L \ I P K L N T K T U K M ? ` \ > U N \ _ 9 @ X L P T ] D 9 Q N S Z N R K X A K C P ^ X Q O X A R Y O ? O Y b Q M I U g R R H U N C S T X S P S ? A K H G R M < V W P H L ^ I V H ] R A H W O T H X D D ? I D Q T : < T L S M S _ P Q B D C H M O W [ A H D I V _ I K L X I U R I W H R L S J G H ^ L R H \ S F _ 3 Q X \ T W X Q C G \ V S L \ @ X S R d K B @ T R L F Q Q Y S \ Q Y F K D P W < K I R M \ C ^ Z K L A G Z D O O i T G G N E M M W M G [ R V M Y N O U L Z [ I \ A d @ < U D : V P 9 a O S ; O T X F N J D V > [ = K Q h g M V E [ W C 8 A M G J I J ] M G O L C M d G D N F F H K T X T a M S R E D N U T J R 5 Q M F N Q ? X M M X a L I U d V I N U @ U J W M T \ P A E T O O Y L [ V S P C [ V W D F A H L O M R = U H N H O = a U O @ L V T M S Q @ ^ I N I S S R K K E > H K E S R M N H N ; E R F P R D C P C Q A S Y = ? Z S R 1 E I U D H > I F L T H a J R Y H ? Z Q = J O I R S I ? I ] ] N S < S J N B D I Z R S Y V K e I : V K L U G M a V ` Y Y M X N ` Z I C K R b J ? b I Y D N L N S O > N B b O Q M E W G V ] K ? J L P H D T O P Q L N ` Z R Y [ V N X J Y U J 9 Y K D d B R P U G I S S Z ? ? C M N K E N > T X D J R O I L L C D C P S I Y C Q ` P A G M Y F B P = S U J X K Z A S Y W H V R = P ; R 7 S ^ Q N R U H P N P M E : S Q M [ A ^ e N Y T M S Y H K I J : C 6 D X D a B O K ^ I _ M F ` M T W @ D E V T S W L ; R N P I G ? U O Q I G K P \ F I G M P T ] W Q > Q U 8 ; C T P J M f b P E T C R \ K L U M K > O > O ? K Y G E R G [ P 8 _ M H J E R Y 9 M d L ^ O U @ H Q Q S F Z J X H S I K T [ H V V ? W a l A _ ^ R T I > P Z D W [ ^ M ] R b V J M I J T a O T O L T S I Q ; T O T K J ; ` B O Q Y G Q H \ W O Q Z F W > S F I L L Y Y ? < K K W i c H U O K J C Y B M H C R W Q R N R O G [ Y U k T j ] S N O C X ] M E V S U I S Q I O @ U V O M N W R I ^ ] G W G H K [ 7 E F T S X d V P - O T O I N c V [ M P I T M Z T G H R R Q ^ P Y _ N V ? U S J W J Y Z T Q M X \ b B O O S Y c P Y P C O H < M I S A C K F M G M O ? O T L \ E O > [ D O W ? J R Q X a C \ B L F U V W N [ Q L [ H R = X F K L 7 J O m I N P O N N > E Z R O H X N R G \ S K L G X J R T H : R F G A K P M U M P S K Q K \ E c _ L ] N K a [ > F V T Z X @ N H G Y J E M S ^ q x h X X Q ^ T D E X ] S C P P Y O W A R V K R V V T C [ [ F T M G 3 E H L K V B P @ 6 h W U ; C : d E V K ? J F [ R E P N I J B T J M L ; L L E S / H ; K H N F < O ` N B B K Y M N [ L ^ ^ ~! !  ~ ~ s B I S [ N J X J G [ P Y Z a Z O d A V O W R T 5 L B J B 7 X C U P Y O S J K d V d N W S Y K O Q ` M U R d H S N P C B Z F R C L _ N G ] b O M W M O M F l N K 9 K _ P N D M M Y J i ~!~" !~ ~ s T A ] F E ] Z T Z K M N O B d P ` Q 9 R Q h g b ] R [ N J I E O L S C F ] X 7 C K _ ^ B ] _ Z T W D ` Q O A Z 9 I c \ I T B V W D V U f S W C @ T O V P L c V S ` A I G M @ D Z ` l!." "~"%!  ~ W H 6 X O W K K U D J T X X K Y S N U g ~! ! !  ~ [ J L U C ` C D K M C W Y H 6 I H b @ = M S K M U F [ N K O R K [ Z V Y c X A Z Q R M ` a P Z V S I ? Z ? U L C R f E H T J C M e ~!~"'!~!  o R O W b J @ ] \ F H d R P N I C Y R M ~!h# #~"~!Y x c I M J T F E ? G _ R V 7 : ] D [ a M I Z a S P X P K F U P X J K L J J P H X B g ~! !l!  ~ c U H I H U @ M P J C X 9 W Y d a a ~ ~! !  ~ d J I U X M T A P X > G = U P P W a R q! # ' ) ' # !  J C J U G J X F E M [ V M P : L Q C P \ H U M C L R @ V R I J S W ? P E D Z Q [! # &P(~&w# !  b R [ \ U a = J c M N P P ^ A \ ] W | n k U h L J R V S G _ ] P [ P D O 6 Z M F G e! #~) , ) $ !0 w M A V Z K R M M T D L V Z U P L ` O N M Z [ U L O J K I ] Y V E \ [ Q [ X T ~# +l; D1;=+|#  ~ H V > T M > U [ K D N Q P X N A < M X T P O X U D G D [ @ ? N L Q E M Q Q E W Y |! # ' )"&~# !  \ R X W U M I ] N K E G P \ g f ? D ^ W U R \ A X I I I ` L M b U 7 Z R @ _ b! &~; a~w bx;M&~!  Q W G S P Q D < _ S n Z O X P O B : ^ O 7 ? W \ S W R I B _ ` Q U P A Y Q F _ Q X ~!d# $ # !j ~ Y N J N O T J O S E G J = S P j C I K K b U X L ? K S E T E G W O S Y P N G n!K(~E w~}~wHD8) !~ s M H N S I Z ^ ` P Q R P Z G _ D ^ O R F R O B P h D T @ P A p \ C X F P T J G H l ~! ! !  ~ J S G O a H P E H O R L N D J E J G T H W W V K F I U Y D _ E O Q T R O F H X f! &~;~b wxa<;;&|!  ] C Q C J S K N V W _ K U T V O E T Y Y Q ? C R Q I K i E J T W P R Q [ B _ U R L R O X j y P F H A U ? R P F \ Z b N Z Q G A R K ? ` ] E M Y Z > H Z X X Q ^ R Z U L M J L H ~# +d; DW; +~"~ ~ Q A L P I T R = K 8 A L ] S = S b D E J ; A E Y O D A U S S M I W Q @ D N ^ C M = _ Y S E G _ P O P S H Q _ \ S S O D K F V O [ U = Q E Y D J ? H B U G N _ X U b F R F P R X ^! # &D(~&y# !  y L L P A T O a O H m C [ J O E T A a i e Q X E R l F O G O G V W G J R T U N K c M M F N G P N A B E M B S P _ T G R N e X ^ C K F \ ? V T O L ` P U N ^ M ^ O R ? D _ R J J P O U ~! !X!  ~ [ G Y W B \ A @ T Q L W ] L E ] O B Z Q P Q > J ? H S O P X N G P D [ I P E P Q V M ] W Q L G M [ V T U Z @ _ O S U F V N X ; I ] K S a J E Q : R B b E V N Z @ T Q Q b l D b Y F N N ` c b ] H @ N T F M ^ M J F T Z K O X ^ E J H I H b U G Q Q R W L R Y N G N F G J K Q T D K g C Q c [ C R ; F W \ H < O U n A S K \ W R S b \ N R P R T e V Z I M S S S U \ E L Q @ K T L E L P O B N Q U R S T U < G K Y L > X C X O H M C R B F A O W M V T D R N I N P ] J M = ^ F V F P D C O T K 2 \ V Z G h U R N O k G N L I T J H C > L H = Z ] V ; L V > U U S ] E W S L V \ N I Q P O M ` R X M Q B _ M P 5 T N Q @ I M Q G H R E H U T R D I \ W G I S E W O ` F H P P Y I Z A [ R Y N Y ? R ] L C [ P W D \ X G Q f ; M C Q I ] H e K T b L T D W \ @ U Z T E E G d C [ H G E S ? N b Y U T T \ I J R E N A U R H \ O T P D R ? O Y J X X : G f J ^ S Q D O H A U O R U G d G W F O I U Y P ^ ] \ L Q K Q _ G R J I Z V ] N Q P V T I P e W G I S m [ = f L L N C S L \ V a K K _ N L U \ @ Z W X J T < H c N O O H N O N L L E S F L H [ O R Q X O [ S T W I K T W [ J O J ; R A > D \ S M A g B C M L 7 M \ @ F O X Y Z K K X d > > G \ G T > K \ I a S K I M J A W 5 X T \ I E K K G N U J E P S N N X M M E L Q S A S _ V L Q \ O F [ Q K O F N Q ^ N F K V = O A ? G J K O T K \ I A H S N V S R Y [ ` H Q W M G J W [ D N C Q I b Z < N J V \ D F S A S M G i O V I W Z Q J R L C N O O S F A ? R X X C L U A ` [ R S 7 M Z U Z X A [ U U W X I M F Z H N ] T U I K ` R D N Y > L O U H S T P O S T N a X O Q Q N ] @ J B Q G T O M V P Q B U J V c [ Y @ H @ [ Z F L I U Q U H F I Z J P E ^ O F G V c I S [ X M P H L X R S K Q F L M M ` W W \ L Y X B V R D = G P Q T O ] P L J L D B V N U M G < V Y O N H C H < E = P \ @ M B G 5 ` U B Q _ V P V T Q X V U < M S C > D K T K W U O C T Q 3 L \ ` 8 Q C H L R U I X T O S a P ^ B ? > M H V D S I N N S R E V X ^ T W J 7 M A F O Q I = L c N j L U ] W @ K F W L Y a K I f J T H F V Z M L Z ? R b O P c C E P N ` V G _ 8 F _ 5 L C D \ K F Y Q r J @ < Y G N W 8 Y V E H U = c \ = Q P F N ] G G N R C N Y N I b T ^ T X : X T f U L W N R M b K U L R R M ^ K \ W M I a R E P H T L C X 9 N B G H K W H F E L ` N M ; ^ a X Z I T [ M R R = T Y V Q K > J I K K ? L O ; \ K L Q I ? Q E ? R a e L ? L X C J S J N F D Y P Y > _ N ; K U Q K = Q c R T Q L J K S R ` V N X = W R R R L ^ L B F \ M ^ ? A H S O E D Q ] Z @ E U I W ] : C V M S ? ] ; = R K P \ a = ; ^ L G P J O O Y P D U ^ R N Z R L W T V P g C Y V O E M U K c @ T W N R 4 T V J O e W X J P X Y N L S X K S U D ] G R X 6 9 T D S L X T H A L A J 5 Z e V R V ^ 4 V H b J E D > E L R a = P H I L K [ ? Q 9 Z H C D L i ^ Q I O N H S h J O M B F G a V X S Y R L = I R X L Q > W M P I L C 8 R ` L F [ T C < V b H M D D S [ V Y F N N k > ` [ O N L K N L Q J V O J L Z Y , V R C O L L N G L R F Z K K X < J C Y X X U P W V R I X W O I S M M O : P Z J N O \ K g M Q [ M V P O D U R D T K A C O C S M W [ N 6 W V Q P [ L B t S H N O N W U b S \ J R T 7 Y J ] N ] W A 4 \ L S N G 7 T G [ N U ^ J T ? Y F X ; e Y T V \ U P H J _ N H K D K [ 6 F R L K W M H X V S c G S Q L ? D L O _ H O U N ^ Y W G N J O X W U g P I R X @ E T W P K T P O 0 ; Y X H J S J O Y P T L N > > U V O E H L T O S S b N Q K N h Y G N X W O V N G J G J W C S P S S I O N P G Z K J N O : H K D @ ^ L O ; P X B V ? E L N L N H c X G D ] U R N [ L Q C X [ I ^ T Q S Z P S U W K Z M I F P Y ? 5 ] L K ? T P _ M J _ b o | ~ } k S U G P D b : L Y Y I D D > W I J ^ C L F K P R C Y I a G 8 ^ S [ O C B T S @ V < W K e B W O E S I C N J ^ Q _ C L \ [ 2 N M Q L J E Q K M M A N O S J ] < Z V c F O H ? N I J P a r ~!~"&!~!  p I N O J H H L C Y Q G I F J C E E a @ F I [ \ ; W U S S U \ _ M K ? D F c ; V U T E c M O Q L G Y J U S L X 6 d X V P L D D R H E L F Z b W ` Q S D M N T X > I O ? E ] R P \ : Z ~"~& ( &1"~ ~ q Q L G O F = c P W > E \ A ` G I W = M N D C H i U \ L T G c C : R S ^ S Y J J Y B N ^ ] _ C [ X G X Y O F > I A ^ P W D 5 R C W F V A F W P R Y e W G N O X Y g P K F p ^ U Y ~!~& .b3q.B& !~ r ^ [ _ L J H . O J H E G \ K F X I T P Y N P P m G Q Q M S > c \ O K W Q Q M : O L \ X k S I Q H [ K L U E X F M 8 M W @ P [ J O Q @ G ? @ U X S d G ^ I O b Q ? J l ^ S G L k u" ( 309~3[( "  | \ P S E P : < T M K B Q L T B H N V M ^ c r } n W K R Q M H P N R M Z X X ] J W R O E T M P P B L K X R O < Q = B R I M X Q A W ^ D V > U > e W Q [ H Q D d T H g I M _ g B X ~!~&=.j3 .~& !~ ~ M X K M I @ U G L p _ V ] 9 a ] M i P o ~!o!~!P ~ e G @ ; F S M N E I K E G H P V T Z K D M M a N W G Z V S ; M V G G J \ s w q R K [ F N V L 9 B V M Q G ; O Z E F U ~ M V L Y! "~&/( &)# !  Y O P O K X U O H Y I Y I Q O B [ K F X ~"'% &F% "A ~ W M P L T T J ? W = 9 L O N G N 7 @ Q M H J U M J V [ O _ U O ? T K ~!%!W!1 ~ f W R Q O Y U [ B B N Q C M I J I ` I R Y [ O p! !~"$!~!  W < Y < U V Q N o Q T L P Q [ K T > V h g!\$~+ /)++% !Y m R R > P K B U O Z P B L B E R W K N E > a T 6 K I W J E J a H T ~" $ % $ "  ~ b G A K J S = C L E @ J I B R N I Q ] Q W < Q [ p v ~ W S Y ^ M F B U M E K W O U Y W b _ W S ` z!~&~/,3~.~& !~ ~ U X @ K H I N \ ] Q R W T P O Z a 8 8 _ P N O K K P C O H D Q r!'#~)G+~) $ !  f j Q W M R H K U P Q I P O E M > ? : ; H T Y ^ K N m F S O W U K Y ? E S O W S G D \ b _ L T Y ~!<% +5/ +R$~!Y s R N K L H F X Y R S V I G H @ 5 D N R P _ _ C N Q [ F U B [ ^ n!g%j, /~, % !c d Q 6 V P E N N K D W S N Q P L C @ N \ N \ B @ ^ L f ` C U F R ^ N M U O X S ] U 5 > ^ R X \ A i ~" $~&4$~"4 ~ V H T F O G J U Q X I D L C : < U N b E J V E J O F G b B D a F o! $ )#, )A$ !  { P J Z Q M U N M O @ ] N L Q M T L e Z I Q K Q W I P O T a ^ Z c C J ` T J F J F _ M Z W J H R F \ ~!c!~!H ~ ] 7 Z F [ S m @ O J Y F ] B M O X S P N H I B S L U T X R O Q K Q c ~!~$!%A$ !~ ~ S ^ L 8 6 A O P Y P O G M D S [ Z a B a X P J N [ O N T O J P B N ] J Z Z \ S R M V T ] B D J G b J O ~ x q k [ R Q 8 P Y X L L _ c h X 4 H A H W D R ^ M d S Q P M E N \ J N E V y ~! !t!) ~ F E Q S ^ P K E N [ M H : K A N S H P G D I P N L f M T O L C ; I J Z C O X B b N \ I U [ H D H Z F O 7 \ L Q B < _ Y N I K M A I T L ] C L J P L M K _ E N Z D L I F F J M P ] L L P P r { b D \ R G @ I J f J ` R Q N M V c U U E C N _ P I b P J F N T S G a > I V U T D 4 E E D B S M b Y B V L M N b U O J E K O C P F U N O j D \ J Q H P R Y L N R V @ K R I R P J ` E V _ ] B h W P b b S _ N Q P a P V R E \ K V * O D ; C S N U < b V M @ J G O [ R U T N J H D X D Q @ W f V M 7 R T U T H : Z P N > P S M R [ T Q _ O A g ? P < C b E N T Q W T N X W H D P N G a P \ I X R Q S X X K 9 A A ] A A T J E Q O ] K P N K F 9 P F G F A Y O D N O : V V R U ] a N W K C R M T N P Y O U P a V I Z U < H S Y L F S W P ? G = F C K O G V R R K X E ? S [ T ? D O U I ] X \ ; S b O D G G F V < R G Q I b Y L O H L H G L T T B 8 H G ` Y Y R A D H F ` J W ^ I H J Z C m O C Q V ] K F V P A b J X M > K K \ ` N X _ A S J A O < M R Y ? 9 C [ : ^ N H ] 8 V [ [ G W T ? K Z T F C ` M K N P ] T V O S Y B O Y X N ^ Q L = I N > X S E M N Q W W N C S [ _ W Q > h K Q U O L Q Y T B E Q S J B I ; Q Q H K D a H \ Q 9 @ N N W N L ] T Q ? G L J M U ] O @ H X c I ^ D : _ P K E G N N 8 ? R F O R ? N N U Z T V L L ^ C N F V J P T X A [ V ] M G S L G H Y ] V O A F U X L L T ] _ D U G [ U I O S F M _ A ] T N H O L D ? D Q O N D ^ b N H R K E G S J O V V _ I V M 9 B K V O G C F S B ` R K ? K ? H Q G \ E O J J M @ R B N P J F Q D ; P H W f V N K X U B Z f Z G [ J Z > T P ? N e B P > T H 5 A U O O J b C O ] N ^ V L H T H U c N E 0 ^ K ] L N [ N A E I E Q K W T S O B D I W I M Y M [ O Y V 9 K h ? V O P Y H G C O R G N b Y I T Y Q > C H C 7 Z L F V V H R R S N a I A R J L ? B G Y G C P K J O J h > R Q O D R P B E K Z A O F N J S C V G Y J J = B G C N R O ; N X H U V J d Z C L N V G [ W D T M C N S J Q \ F P ^ S Z S L Z ] R \ U \ U R ` I G W K J T F B T E J X W B I A a U Q G K P N D ? H ] Y W Z Y G R D S M H N S G T X C D H W X G K O R D Q I [ K J M Z H H O G L A V G Q S I R G Q W K U O N M P G M T O N W U Y N _ U L M O P R B O P J @ M W U V T _ H N X U Q ` \ N E T K Z P Y I R F B R Y > G M W ? R P G W V V T N [ O S X O F O K a I U N R V G a Z N P I G P L J X J B M ? R R _ E K X G M F U ] M D I [ K R a I R D I X M \ \ Z B J _ J I Z N M g X J > H S ? X P V F [ 8 Z L R Z X T I