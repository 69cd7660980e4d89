SIMPLE  =                    T                                                  BITPIX  =                   16                                                  NAXIS   =                    2                                                  NAXIS1  =                  116                                                  NAXIS2  =                  118                                                  EXPTIME =                   60                                                  DATE-OBS= '2027-01-06T21:01:05'                                                 END                                                                                                                                                                                                                                                                                                                                                                                                                                                                                                                                                                                                                                                                                                                                                                                                                                                                                                                                                                                                                                                                                                                                                                                                                                                                                                                                                                                                                                                                                                                                                                                                                                                                                                                                                                                                                                                                                                                                                                                                                                                                                                                                                                                                                                                                                                                                                                                                              K ? E Q C > N R P > d Q ^ a h E T ? T R Z T \ d T [ ; I B M O B T Q H Q M L R 7 @ K B > W G F X J V O V L G @ \ U N ; P J f J J N [ D G _ I H N T S ^ W B L Y G U P O P U L N O D A H W ^ ] R K N S ^ J N K ? U D S _ H O _ W @ k [ N H M N J 7 L F P @ : ] M B G b V j I X _ R P T D I k R T O X G U E L E \ D I C R ] Y M W I R H _ S a d M L M W c = A R > P @ P c O U Y Y : U : F A F T R R R F R ^ S O M V B N N G O F J ^ P M X X ` V [ W ^ K V C F G P M T I E N D I ` ^ R Q H Y S Z J R H E Y Y M V T Y K a U L [ O L Q N K [ R P N X H B i Y P W d U X V H W d X h T ? Q A P 5 S M M I [ F [ R F N F Y ] H O W [ [ H W O O > G A T 9 N @ N I U Q T ^ \ U W R 4 N Y P b C L Q W A D J I L T G K K Y I 9 M ^ H ` K L J E L < F J ] N e R N P W H B E F a P G Z J I ? I P M E S F U 2 O B P < J Q N P L I U V F \ ^ O @ W N Q 6 W M F G O 8 N Q H P Z U H c G R F Q F > B I U Q U A X = I E M J G U O B B N G E @ L O R X @ G ] L W _ ; C J S Q W N S N > Q R H P a [ M A W B U H ^ U [ S K M O E V H C S U O H ; _ P K K Z b Q R T J F O > F G e I E M X Y P O T O [ S P O D N \ G F G G R c L D X J P U N N P F \ Q G ] ] K I Z A A W G H V B G H Q J A ; b L D Q Q R Y R R I K P O N H L U Z I W V J W A R I 3 ? R a S @ N 5 J J U = Q Q K > P J J ? P L M J e P M N f S S < [ T N N R K K Q J H W T ? I @ X B 6 T K L V @ c L P R L R L T F S Q \ G ] U _ P O Z J O J H _ L ? P H K : W J > ] E S U T C = R G P \ F b R O E K D X R E F W I N F = Z L [ O S O M I S Z R L ^ U c I K F Q U c I V C > H [ I R \ S ` O P J F ` F Z M L S P V T J d T U U R \ I C S M M \ V Y N T I W ? O T M S : T J C C 9 U I I _ W Q R ] P G ` T X G N ] Y S S W Q J S R W K J S O C O [ U O G Q N _ M R L b = ` Q < B H Y F i Z N [ Q H O I L E ` J K T F A P T U R D U U N I D I G G X E V R H Q J G Q K H ? F K V M L Q C d L N E ` S a O ^ E M F ] P H O d I G b H ^ W L W T P J J P 7 T \ T X O Y ] T L L X J N U R Z ] G c V ] L P _ L _ Q J Q a G Z E B S ] O K M K K _ H H P M R T K M S C C A X V Z Q N L N ; K Z d H I Q G E N Y I O R I ] V E [ L W F T J B \ @ e : ; J B J I E S F Z O = P [ J M N B b E > N B J \ R [ ` V G 6 ] O W U B Y ; I T D ` I G V L K N ] J M Y R M e ? Z @ W S O L K J H Z G 9 K = P R T G I S E K Z Y X R G S H k H ; F B X P P V M L K S H R D R ? . I D _ E L A H I F O N X Z ; ` P V 8 _ P O X A Q S d M M Q \ T a I T O _ O S > G K P I E V U O U K S a N B a O T N [ S G F @ O K 4 ] W i ` Z M 4 M D U K X R X D Z M _ N > F J L B 8 P C L B B F A \ U I d X N F L N V L O K Z B M X Z N ? c _ M M U ^ K F A Q T U _ G K T c U N O W T A S P N X L H T N \ O W \ ? V J P E _ C g U B _ W S d : X R I B L Y L L @ O F T < 7 Y \ 8 @ Q G L G D K H \ Q _ P Q D H C ` Z K V G P X G I P d L X [ X U C B W Y Q E P \ H F I G N G T S = M I S H > B ] ] T S G C L Y 8 P S X [ @ Y E [ < ? I T X ? S Q I J c A A K G H R V Q Q V T N D E @ E O M > L X N U X M \ T T S F U M T d X J C @ R ` [ Y V V Q S B J T 8 A D Q R R ` L ? L \ S L S > K L O X V a A S B L I P Y S F R L L ^ a S U I B J O F G U T P M K D 9 q R T H I J ; > I M E Q V N N U I G ? L M T F L 7 X F T R K J a I Z [ W S K T P T X ? Q E ` V O H J M _ C N K M X < ? F O l T M @ M V B O U C = N T T M J P P J Y K X K U ` < 6 ? T 1 @ D M G 7 Y R H O ` L W b W E T W ^ W N X V ^ K Z ? U A R T F F ? W Z P K P P C [ Z P C G d H A N N O S H O @ Y T X F \ 6 [ H C ` X b V N [ P U L W d D ` V ^ V T K K b = K E D < Q 5 F Q d Z V F Q O G b ^ S F W H I ^ X S L Q L c V E = I K V H M = ^ T T D V O c T F R S M T H T I N S W 7 J 8 P Y V S K U U L O M a X S Q B P @ = \ S Z i P J c V V O R G S S X [ K I J C C M J T E N 7 F C S H C N K M P L O [ A E T U F [ G R [ M T I \ K E T m O J Z \ G J P Z H O N Y 4 Y I T E O K A ` G W U I R \ Q b R [ J O Q = L J Q N F R G I X _ K P W I R R ? Z W D J T G N R G ; V @ H C G ? Z V : W R J U H Z [ F ` E R @ Y R [ E L c I O _ I O J T O b A K X [ L U \ @ R V ^ g R P W @ E Y L L R A U E X J H a R T H L > Q Q Q W ; K O T L R H S ] ^ _ ` T S F Y H N [ W X \ Q R J N O R D S ] T O @ H T K J I J M L ] = K @ X L K O J L N C F < N K A L Q S [ O P E R O K Y X O J N ` G L I E L T X U [ Y S L U N W P A : Q U T O ^ B H I F Z S b T T D Q S M O A S O C 7 W U J d R N @ 9 K G P E Y 2 L A U 9 J U V I N U [ Q V R M U X G J R Y [ P 8 J X C d \ b M I K Z R P I ] _ P ; d R L Y O G U O V G K R [ C @ M V V \ = W T J ^ L M I R L Y Q Z X _ T L _ W ` V M J C E H W P Z S D S ] L L ^ Z M S T D E Z H X J V D @ H ] P \ U H T E _ J W ^ 0 S a U N M [ N ^ T R F M I S \ P Y S K M X K S \ V M S M S N M Q B R L D N V B a ` N M D c P K Y B F N K N Z K K R < K h H ] S a l ~ d \ R ] Q O 4 a N V a _ G b K V A Q D H W E X P d J B V F \ G J m O H K I L F T \ N Y = Q E ] J Q G N _ N S Q \ K s D Q < N K H J _ L J ` N G 3 Y G I I Z O T F S E Q W K _ O C \ P A W I H Q Z T W R X T 9 O [ Q I O > M [ U X Y ~! !v!&!  f M R ? U L G O Y G X J D ? O G P \ ~ ~ ~ ~ ] E ; K Y M A N D D [ W C H H = C N G W P D O L Q P O Z a L c F [ X ? @ U U V Q O F e Q O V O V U Y P N ? N D Q Z R O G B I L p A J Q U g ] W H V P F L H P J a I @ Q E F Q A E ~!~#~%~$~"c ~ W G R L T H N D V U < D f O ` e ~!u" !~!  w T Z P T X Q ^ J \ O J M F O ^ ? G P A T B T R D P G Z : k [ Y D K c M J O T I / R G L W Q [ I H J P T O > 2 M M C T T H P C O P M L V U R N J J T K K B S V K R P P U U b O o! #~)D-~+D%|!~ ~ W Y \ R O U Y W V D X L = _ ~!l#S% $ " !  b P Y S Q M D H E R K G D J K \ Y T M T A H A O T F F Q Q e l h R U Q N K S S [ O O V J O H V I c A V Z V Y L L W D E N L J Y J Q F P B F 8 S J O I M Q : ^ 6 R \ < T Z F M Y!4$~- 3r0 '~"[ ~ P P ^ X W T J @ \ Y I Q K P ~!~$P&/%f"~!  c A [ D G a ; J [ M \ L = L [ F W T M Y C \ ] S Y I L [ ~! !n!  ~ R M X U @ D M Q a X O X Q U M A X l ~ ~ ~ v T [ < D _ F U W N Y M D 7 ` P V W L Q P E = Y Q C Y A : S o U Y! #~*R/ -K& "  ~ R F ` Q U P V N a _ K Q G P ~!~#~%i$o"Q!  g U L C N ` V ; B H @ H R \ F L Y I M R R G N L a I U ~" $9%~$E"  ~ d X S O _ b V M X U T b H P I `! !~" !~!  f ` P L [ U < C P A H O T ] Q S H @ W D E L V ? A U I M W a K N ~" $~&~%~"~!  g I S C K V b = E O I I D C R \! !~"~"E!- ~ J \ a ^ Q S [ P M U D S X J B D P U ; Z > E @ T M F ~!H% +B/=+`$~!X e Y Q U J K L V J Q ] P _ H X ~" $:%V$ "  ~ Q E I O Z I S Z 8 C U T 4 F K J Z V V B > [ M ? _ _ H L ; V X ] ~!{" !~!  b \ Q 9 : J A I I G ` F M V T G N y ~ ~ ~ ~ T G N G H P : [ M W Q R R J [ X Q L N I A V O G P Q R ~"#( 2v9 2R( "  z E O N R B M P @ F R E A 6 ^! # &~(~&~# !  m O K U T f M d Y I 8 K B 6 \ P A J B P W 9 M B b X a Q V E B R e r ~ ~ m N N J 9 Z H E T T G M P Y ^ _ I G F ` r r D f O T X K D J O T H O I O P R S H > P L T U S V M J ` s" &~0 5~0+' "  { O _ T F R I R E T n Q N P o ~"~%m'~%~"~!  f L T @ F O N Z B ? D Y K C T S N 3 a ? [ Y H \ B G [ Q S D 6 Y P T H T A X H = F M O M W M P V b M N P W V _ U ] T X X \ U Y I Z I 9 T X Q D O O O E ` c T W I ] ? e J J K ]! #M( + (U#i!0 o C K K ^ [ a K J L D P H W O ~!h# $ # !v ~ R E = ` J R R L M O R D 6 ^ ^ M L M T X Y G J P I E D B R R L Q S G ; J S Q O @ _ E M [ P U X H W C S R F M [ S R D J L W P J D A U K F M ] S a O D F U ^ T R T ; H ^ Q ; G F |!K"~#y"v!  w U C Z Q W M V E [ Y P C M I U u ~! !A!  ~ e P P K O Q O [ _ Y G A R I P K G A > [ D T M d d C S P M O E G [ B R Y G P H I Q ^ U < N L [ E T C D L T A Y C H U < V f J D R C D I ? R N P ] G W Z J F e R L C N ^ 9 [ J C M ` t ~!  ~ v ] E G \ U F Y = Q D a b c : I ? M V h ~ Z [ H H J I K T G Z b O T M W R W R G d K K K F @ G @ T H A \ T E c K L T C P U W < J F [ F S F = J : X M N @ V G O L R [ P Z J U S = W P 3 I ] O I J a \ M U < P L b E R E C a ; V J U K P c P Q H O ? i G K J P J O Z G D N ] B N D V R T G ^ I R Q I V U Z P C ; ` W K H X S X W J U I D G ` ; ? V ` W Z V _ M @ ] O B F N 2 Q G K D E L S F U P F M D G S I M R X S n L T K A [ T H V U a @ K ] M = D _ A k M Z [ X I V U Y L V V F d N X c N ? Y K S R E J \ K B M O H B L K D S M U F c H M K O F H N T H Y X X S E I L Q Q X E 9 U R _ H I U S W S N D W Q ] ` S W S P M R V G O Q R B U a Q D P W ` N S P S X J N B \ S _ D Q 7 N L L ? T [ [ G P S J R ] D Q H F I J K O \ P M U X _ Z 6 A K N P > [ E S O ^ U M M : N [ D Q J W J L P O P O J N L J L N ] B K O S B T M S L G D L B Y W J H X L S [ ` ] V [ J _ P C D X _ N D F ] 5 G P ] R C D P N Y _ S N J Z Y W W N R H b U M I I [ F P h P J Q P G P N O ] Q W N E O V [ S J J P L D [ T F U G ^ S > W Z N Z F C T R X F c _ = g J P Y G N J Y I Y Y G W U V M L N 4 K X I E S P d V L U L I K V K ] J R N _ S Z H N D W I T A V J b D Q V X E X E @ C Q > > @ @ Z G T a C M O e D F G U Y H F H M P M M Q T _ C Z W P H K D L S : L = ^ K H L M L N N O @ E P U Q O M N N P ] ^ Q L O I Y X L ] K J H Q V K R Z ] V V ] M D C L S G R M < ] N M M K M Y c F E R Z U A P E Q R O M K E N G U ] S M K ^ @ J S O U M O C J ` O S Y S I Q L G X R J J X \ H R I g = M T G ] F I V M L T F J C H = X N \ G I P N V P K U Q E E ; N G Q Q W I ] N W Q I S M X Q ; E [ M E M B O X F H P R b I 9 I R U _ Q W L J O K J M j F b S M Q C G L H S ] Z ^ L N T Y O h C N Z K E U O ` [ K T d O K \ L R P M E O B Q ] A 7 I U @ > O J Z 9 W L ? L C \ P S N G O J ` M K Q K O 8 V N C M R ^ R Q Q Y 6 H E B C K K C P X U S W P P I M U S C E O J \ V J G V I ` D E D H Q S V X ^ W W A K R W ^ X = I > W O R O S Q U L Q ^ c G D S U D X X \ O Z Q 8 T K D I S b X U a U D J W W P L Y @ D I m F Q S I G V J ] P M T T Y I O O S C Y U C H C f Z E S M C b D Y S Y R L N K O I B L L I L G S 0 L \ E ` \ \ [ Q P U = W N I M N L T I F Z P R G _ [ F X E I D Q 3 L S E C P V M Z H R O @ D W 9 c Q K N Y ] J I L I L U A K Q F E B A P S K a A N L V R L ` M = < D J E M W @ G J M N G T d I K G P F _ I R N \ R I \ V T _ M h I J P C M F T R B M Q O Z P g ? N O ^ F I X d ` D M O G L L Y c O O J Z ] k 9 N Q J X ] K c ] V J Q > T P W M U O ^ S J W L e [ F R Q [ > G I e b _ I M ? Z L P O O X S U ] V N N U K U F T F J G T U V b Y H M R F = V I H C [ J Z b _ d H J K O e Q B C K = S . Q W I V ? 9 \ T L N ` O : N N S T O L \ Q O M H U B _ O M V R a L Q G O H P U J N a N Y ] V W 0 > \ I ] S I F V V d K T P M B S Q \ E H L J Q Q N B O W 7 C Z Y J L \ U X a T [ @ N U M R < D N Q Q a B O \ O @ J D i R M H _ U G I C Y J J a R D g ] M M R G J S R J G ] \ R N N [ R P R F L P X \ Q U Y ? P F W K \ Y Q U Y b ] H Q ? @ D V K V X B K T I K ^ D L S X N M R X c L X ? Y I O U K 4 Y M K \ B W Y E N @ P B K U G K > A K I L I B I K G a K L 8 M ` T U N T D P I S L W ; R S R ? L Y I T S E R U L [ M N _ R Q T 9 M Q W U X R F X O Y F @ X @ D 5 Q F > H R K N F V = G 7 X ` U O U Q L C K M H P N P 8 P S K [ ? K H L Y H T ^ O F D [ ] L = T Q R C S V L N P - 9 B K F J P ] ] ? X E F Z M X L J J ^ T B ; R H N L C N A N U L > Y V Y K J K G < L d O O Q _ H M U W ? _ P S J J J f Q [ Y L P [ N [ M T F V R L N ` ` H M I O D ^ Y H W L H A T c N ? B S R J V S f O F F I J M Q g < \ Z S Z G 7 N V S O R H U F I C D P E U W : V \ I M R L N I W S O F ] @ O K P M N I U J R W K T A P O N a Q C b N ] N A G L T H M H S [ L M K R H A G h W G L ? J f N P ^ Q \ O V F I R O Q Y N J W ` < T E V ] Y ; ? U K P K \ [ [ W ^ H M N X V X F H G H @ E Y G K _ T S I L ^ ` V P D W H R H G T H Y S G H _ Y S D Q K L : h _ Z M > U Z B K G T G F D D J F N K M K V J R [ Y F I J @ J O P Q P Y A H K : F Q Q [ ] I K @ G N ; J W O J Y I \ K a \ X X > > U < h O Y ` T U ; Q O F j I T S H S d I I F W e Y D P D E O < _ L < N M D ; G b h P = J W I L H ? T T N [ M T 1 ; V J Q L ; A [ Z H @ b O M X Q N S O W ^ S R Z I K @ 8 @ I I W S D R C G \ M [ = O T 6 Z K Q T J D V \ C X Q F E ] J W W X Q W @ O ] O K W O E X W V I D \ ? C S ^ U U K G K W D U T S B J H M B G Z _ G M i \ M _ S K N K j R I K N Y K K G P ] A X R S S R ^ @ O : h L T Q I Q V Y G J L N K G P c Y L O N Y B _ ] R > : F B F _ L ? > D P L F L N X E K M S \ P J O ; G O J L J V H K H P R E > V K U Z E A L N P N R Q T [ R O P C R [ R R J D M N M K D [ T S Z = P M G I J Q M Y J C M X I c X L N K E S M O I 8 P : = H L V O I A P T L L Y @ L i W L A A Q ] S G G U L Q V S N S @ h ^ > O I 9 B c J > C I F W X S Y A R Y O X ? T X H W = ] P E N ^ S j J U Q [ [ V L I U E O G Y K E K J M i R b W ? R K J K P W M ^ O E R P D P L Q R @ K G L V I Z E C I H _ C T C 6 N P 6 M Z Q N Z K J U A V O > N M O G ? S R F N L N > P R C @ D X L Z I L O M V N ] W I I G U T H : Y a U U O Q B I R M e S F F S H [ E G 5 D K O b c K M H ^ N f ] Z O T W K G Z Q = D S J O W M a M W Y T L L Q S N L Y K K M I L D G N V D L T P T E U J J Q O H L P H S S H Y J J S C L M V ? R O X @ M ] O J M D C C P h ` W J d X B Y T P G F = U X S D G \ N L F Q ` 8 M J I Q E \ X [ N ? K \ Z = N V X [ T O F A Q I _ < W [ W P K Q a T V X [ X D F Q H W J O Q E M U R G > D E K B 3 \ d G Y > U b J X Q V G F 1 [ K F P K H U H D V X V T F P G W X [ J L P X W W Y R M J N L J a Q S _ I V U [ O C Y ? a ^ V ^ @ N \ K L \ [ J X _ J J L X G > ^ U d V U C V M F ] Y h K \ ; G H L K U O X L D K > G V _ H Z Q G L C B ^ S F V D Z E P J S G J M K O : O J Y N G P G K Z S \ S B N H C Q F I N C @ N G _ V V K D a W Y X ] I L @ [ H V ? b Y M Z I C J \ U E W J e K W _ H N Q F I N K L ^ K ? C @ C N O R M T W ? W G M U P ` @ I ` E N M W [ B M \ a I Z _ F I 5 F P H _ P ` L S O R [ O U N C @ j J P Y ] M N T e Q @ V Y I J I K X ` M O I J R N V [ D N Q ? Y W V P c N N J X Y O 7 ] P B C Y M V g E T U d S 9 O G Q Y F W @ O S \ S P E B O L P a W X V b ; T W N X S @ U \ J O P W Y Q ? D E h U : = c P a S V I _ ; W W I P C D W N 8 W L S G P P S U O O L ? L \ ` K I K Q < > G A P @ Y T O Z T J Z _ N M U Y > R G J _ I U i m S = W \ Q 8 P F e V ] I O K C < H V ? Q C J N U K Z \ Y T [ Y b b P N G \ K Q M P C P U I Y X B Z O O J [ O D S R I Z K T \ P \ ` V M G Q K P [ D K L P H R X N P 1 T L K E A K H P M N S P G U C B 7 X J Z S K L O O L B L ^ Q @ J U ; F ] H R M ] G I N P A = > A S H I Q Q T F @ : K V S b E J R C B Q k U K Z T T A N \ Y T M O U M a V J R F : Z G U Y P Y Y S > X I Y D M J L @ 0 \ T T T P [ R J J T X O X < M I O M ` M N = S U B R @ H R 9 \ H H ] O M G N I _ \ P [ F P C L O ^ ? R R S L H X I B ] H J ` E ] ? L B ? O b ? S a B ] G Y V F T S = ` U O P K Y S S P B S M E U M X U U ; J 9 X Q L U S N V P M S A O R D W K C G S ^ Z : D C ? Q X _ B S U K O M P 5 L A J T Q Q I ^ G [ Z N U D V Q Y R Q B L = Y L G E > G L X K D D H 8 ] M X F P G R V X H ^ G K S W Y L e Q S Q H 8 > L g Q F M F X T I K X 3 ? M a W 8 R V J N F F L N K ? K R a V W E U V Q b K f M R A N ^ 9 D ? i F S J H 2 Z F > O S E Y g K V _ A 7 d \ a @ [ N d I O R W F X Q O ? P T / L S O W c [ ^ N N K ^ N N E H K K T M F O F T d M U X X U K Z [ U M L P Q E [ h S Q L ] X V A W Y V H [ G W ^ V C X H = O J J \ M K U U X E P b L 4 Z N L M L R Y U Z 8 J ^ ? W G > G I I W ] K X U Q T J M I = ^ I N = T R Q P O \ O Q R H Q Y A H M S < U b G P E N [ Y O ^ > W Z a ^ B _ P M N J I [ T T 5 : \ ] \ = ^ A K S I ? K K G T b \ N Q M W O K I Q N ` F O T L U @ X 9 W W X [ V Z H ? G b H b T C G H K Q Y P H L M G S I [ P E Q F W Q S G C P A P U S E I O i X V L T ? W J W Z ^ _ Y < G T K O ; R C K M L Q M P H Z E K F Q e L T N ` T G l Q M L H V A < C Y F P U W S O T Y S X S K H T S V G H c M R H V P ] R E B O S ] S [ R Z _ V E V R T I R X Q R W C J D Z R X [ Q O Q O T C R U R : T Y G I D d M U f Z C J J G S K H \ M N L N L W T ? L Y a P M O B J A [ T H ` B Z \ ] G J ` L \ U Y F Q M F J P C Q V U X U @ D U V T I W U X P S I ? O d U e M A V P R P R H J S K S C H 9 ] V I ^ ` Y : T O O T N V J D > Y E K I X K O Y W L N ^ U Q c ? ^ O T Q ] Q R [ K E N J C X H > I J ; P X R D O V R R e H Y I V Q W J Q C W [ N E Q \ Q @ H K : T = Z R S D J : L W K @ O N X J C Q I G P D ; K O P @ M Y F J P A P T G [ R c C b ? J K N T N ` f L I P I V E P U H J K C [ ] Q T [ Q O 2 9 < F K B Q J H F C O J N P = T b L S ^ X W E Z S S @ 8 W R L R B D K A Y N D ` < R Y J I S F B A P i T R V I O N V G A X W ] J U I D H S = B F O f Z > O I S T W N U r O ] r ~ | Z L Y ` S = A K ` Q K N C ^ G : E H G \ a a W ] J R Q ` ] I T ] T D S T E S Y S ? E V V B P R k P L \ I E J Y O D H E N S I M D \ K R M F G W \ \ W O [ Y W L D D J O C H P ] K L < J K K V L V X ] Z X 9 Q \ N U V U 4 C J R c ~! " !~!  ~ l F Q N H I Q ` ^ S Q L X C F o s ~ ~ ~ ~ _ R W N C ] P Y I D N J U L R M Y R N Z 9 P > N Z G O B O R N L I N \ C I Z P _ H Q ] K M P M E U P M E C P O H J K W O O ^ Q T L ` X D C N E P F L Y T ^ G c M E S K M 9 Q @ S ~" $]&i& #9!  p E J W G Q E A C O X J K Z J V ~!~"y"^!J ~ N H C e R J J V Z Q U a 8 E P L ^ M I G a P G [ H I G ] [ L O d H S ? S [ ] P @ [ S T E ] Y _ > R Q Q H L G : \ _ W 1 L G D K B @ B E \ P L ` F B A Q M L O : S M G E M C N _! $ *=0i.g'8"G ~ B S \ X I O W A W S V R V P {!Y#~%c%/"~!  o J J K N ` f Q ^ Q X C T Z [ ? S C P P _ Z H I @ T W J J W K F Q K \ [ E I U X T K B W U W M G O < @ Z 5 H I M S C N U U b D L ] _ a W D [ T H Q I W ? J J I D Q ^ R S E ^ u! % -~6G30)~#  ~ X C M Q E P K p L W a Z N J ~" % 'i&~#e!+ v Y W P L a U d = C O X C V U R V ` O P J A L S D O U M M < S ? I R H W _ R J J R I = N J Q O K O E V m H H [ K R ] X F J Q I L [ N B I _ N E H V F f W R I N N P H Z ` O F `! #w*_0s.s'u"O ~ X N G R D B K C ? D [ > N K ~!~#~%~% "~!  X J R Q K \ Z Z ` Y b P \ Z [ D L N U Z ` N S R K X a M R Z [ I F R H F X L P ] Q O C A S R i _ Q U S D R e R 9 U L ` U h H < Y R ? V J \ C M G E O A Z ? Y H H Z K V E ] b c ~" $~&~& # !  d : U Q O Y \ S P G @ E J H I l ~!~"g"-!2 } O Y F R L M L @ V L F B \ D 6 X _ M \ Z W : Q Q M ] T I ^ N D U = K ] S N O 5 G F M Q V W \ N _ I P G F ` Q M \ D N F I A Q U L W Z M _ M [ M L V J J N Y Y P X ? P M T O T M P ~!9" !~!  ~ E \ L J I C F b > N B F J T K Z p ~ ~ ~ ~ ^ N M N ] \ [ Q Q S 6 L T B R a I O L ^ S S B 7 U M O < O = S ] ? K 3 ^ W [ G ^ P N B O Z M T J P P S F ? b O O K R W O P U X W _ H @ O C Q O K b _ T Q K M V E G E P N 9 ^ K \ K \ e ~ } e S N = D D = S L M \ X R F X I J G N M P _ M a D O ? N R K B > G c U W I R T H J M T B A = D D N R Y Z > I Q B N X V E F P D O R W ` X [ M H N F ] Q S m = Z N ] H L H O X H E : U ^ S ^ F _ b S Q J I R Z F U Q ^ U I K \ E U W \ _ M N \ ^ T D K O c U G R G F A U B Q I U F E P W N O b F N S O N = K D F F O T H Z L b A b F c X A P I K \ 3 D M J F T 8 R Q V M L [ L J ^ C K I H R P c K V S G G V [ D D V E S A C O G @ E W V Q A M V S \ K L 9 _ N R U a c ? M X K Z [ S 9 W h J J S Y K E P f S H T I K H = P Y V T R F = T E d K S C T 7 W Q E g a ] D h H N V 6 a Q L L T L L N V W R G 3 J = ^ > M c G : ? O U ? V O F H F V S Q \ O E H X R G B T O D L \ 4 U Q L O T = h O [ P b J b M M @ Q L L N R _ a J G [ \ K N P R M D ^ O c _ ] G F X A N M T M a @ Y U H V _ B O K O R R O G J E B R X O G R H Q Y H P K V F K X M E Q _ S V G R Y T F K L H R ` V I ] R ` T T J ` E R O d W R 5 V S G F Y ` T Z N ] C V C G ` O X K K J N [ J < R T N N P W I b B ] M P @ L G J M B P V I Q 7 X A J D D \ L Y N ` 7 E D E X L I Z I L K b M H T N ^ C e T O C T Q ^ N J P X J X D G J [ U V B Y C J a E N ? ? Z U H C G G K N ^ V U c A F P D E V P P @ N M M I E E ] D ` K B V I N N X F > . R Y I = H L [ F D @ X R J M W V N Y X T G O F C M P I Y R [ P ? N L H C T ] H N O J R H E S G I ? T H D I D L p U V J F E K H ? Z J [ Q ` M V F = > J U \ N a A U N T a I G E c Q H F F G _ R J H J Y W H Q @ M O I O Y \ d W ? g Z Q L M B V R ^ c H F e 7 G J K Y O C c C < \ = P P W R a W K H ; U W < K J < M Q \ H K l N R S ? J K S L 8 Y I E Y D Y P 4 G P i = W J E S L U M U @ W < L J G J E M ` L O Y = K X N U ; Q R N 2 E F \ O > G R D K E J Q V W W V L a X R a O L M X D R J c < V P U H O \ j L P 6 J N ] T R S J R T G Z K P E Q d N E c S S V P K Z T \ > J R [ L 9 _ [ ? X X V I M _ L \ Y N H J < W T M S [ E J V G W E I S d W M W N F S = E P T U E J S M R V P I ^ X P b R M T F T ^ J J F D [ ^ K C Z O G K T / V S R M T L S H K e O J Y , J X C U ] R J T G E V Q [ T F L S D G B R T D h \ Z S G H g S f ` V V \ P F Y d D D N F X G E J C V A L A Y J P A 7 K H S J P \ Q d N T Q U X Y B R E G V F L W V N F W P \ Y 8 G X A J X ? M @ Z A F P K O B Q L G W R P T P T T B G k I Y R T M ] W O B K = Q O L N P G \ C W K E [ P ^ K V Z A g X P L W J U ^ H < F H P < < Y b M P M f A C J c K = L k Z R Y B M ` S J G X Z B T L < G T K H J O G F G Y V F R B D W U X K P 5 6 J S ^ O @ F P U G T W G K Y : L G : Y R N \ M O A P M U V I H C R X U N T I @ C Z T W N J Q S Q C I Q P W ` R C ^ G R Z X N O R ` U A B P W E W J Q X E O \ R [ Y Q ^ Q W H J _ X O L X H M O C N W G c K N X U @ T I Z N C A L J \ a Z N E H T A L R [ I a W Z M N ` ^ < H Z Q P ` J P R N O G Y Y R ` f 6 Q T G U R Y ` ^ W Q P I I V R M L W 3 9 M U K ? O N T Y G ? M I G R g W Q F U X X n M ^ T < Q Q f W C W E > b [ V X [ R X e P I ^ W O V I S K P d J J V _ R M U N T U G H Z R U @ P \ U N M J [ P B Y G O E V N D [ K Q W O V N L X = O G V e T K B U ; H H Y G H M E < O J = D Y m @ S ? Q ^ [ J a C K b X ` E M M V S = M I X H ? L P E K N G N L S R R S R V B N ] F N M G L b V ] J D O F J K F K F V U > j U Y Q U > U N D T H O W M U K W T < K > G J U A W R X ^ X V X V c E F P I A U C S Y P _ D K O I L X I X R X H _ V N M C I U N I J Z W T U Q K ? S I U N O F J N I R \ F H F F F P Y P W 3 L @ S C I K J J U R 6 = N f R X L C [ J F V A T 6 U G P C Z Q ; R K F R T J X P G @ ` S N [ O L Z b @ Z X U V R g S Z E B N W X I ] > T > ; T = L M Z I Q 4 c W I T S G ? U [ ^ L S O I > J O D O b Y C Z \ N T = ] W I A Z g J \ X F ^ ; F K Y M H ` Q J S E X e I O K S d A [ R < O 9 R L d T _ Y c I ` K R = J S S N S W B R R Y H T h Q 7 S : I > X G R N R K B 5 c N U J Q _ G S D R G D O Y H ; J O D N Q V U E T d V N F U J \ H K Y U ? c O M V T C O Q J ? D O I P G E P : J ` O W a D E M _ a F O T M T E M T S S U T L X B X O I ] W > W N ] Y B N Q T Q K S T S g K U H S N C N E U _ N X S L I ; R W P T S U S Q S 9 < N D F P ? N N J M N ] S M A O ; S V D G L C H V d C M Q ] T M L I A T E Y F K I N O A Q B O K O H P J Z R Q Q @ C [ S O O V T I P E G [ L f C A H X G R Y _ W E E W M > c F M G H K U V Q R V P V S Y F M \ a c L U O n L [ Y E [ K M V R O M W S ^ A T D N G J X : ^ 8 d C L Q N S : G R C T M F Q P _ L I T H @ _ X ^ W V P J \ P O J S O Q ` Q P ] _ ^ W X O I H K H R Z L T N Z N R L ^ W X F E Q L K G N L G I \ N S @ M U C Q i O N W E Z U C S M g S I U T T Z I F C ^ ] L B 7 U Q Y = I Z : T ` d > G ] b j ^ U I O L O C K L P V V I O D Q T H Q R J E X N Z J K U T O E P [ E F W _ O N A Q < I S [ V O C Q [ O M T R Q : F O O B R Q G S ` f Y ? P N M Y ? Z N Z ` Z D : @ T I ^ D ` E P J > A O X K \ W X S T F G G I V < F R M Q U K J U \ T G K Y ^ P R D G D Q I 9 Y Z W T D B F X B ? T L U Q L > S E Y F E M \ Z N D W > N O N G Y ] Q < M X R F P T ; S D A S [ _ L C Y K I O b R G E W H I R Z R C W R O V H V J E T \ G R I S P ] O Y 8 S L R H Y H K Z J E P G C C J U O A L Q J S P H K ^ G T L V L O n h S D W T L Q T b G B ] : O V < J 3 A K [ I 4 9 R X X H O > _ L R Q S Z L X L O O A M [ G g C = N X C F D U S L Z H P O T M U X N D E O E W D T J G @ I Q [ T C c F A = C C ] L Y L K Q K N K T S P J D _ N M M H N K L B P S J G T T a Q X I O V [ W d C M \ O O V S c 7 R L P _ F O B J Z W R K f C P U G I D = N F Q Y M L J K O A Z L b D G J A N E M Q G L L @ J P E G D 7 K _ @ U _ N T M K P c [ @ 8 E Y N N Z O S G @ = Q X d L F I M d Z I Q I U Z T V T Q F = S N X < R S V R V 6 U c E H 1 P L W Y ` A F O _ J [ L R 6 S L R W ] P M N T E P Q 5 > \ M Q Q D W L \ L \ R K V ; W V ` M ] U P ` < S I D B P H _ F L Q P G U T D R ^ K P ] C X Y K R G = H K F R T P K M L F W K Q S ] B O Z T L Y V E Q ; N D J H U S V K P M ? F Q Q Q g I > U a S I N Z U E D E A S K ? < 1 ` R Y R U U ? d N R < F > L V O V I H V P \ U F C O G F : U L ] > R C N F I L c P @ > H E \ ? \ J M L K J Y E K P ] L T M U C X M ? P E O M R P X K Q 8 T X T d H E b Y > L _ I M H G M S B T N e : M O P K L B Q N \ I N M B Z H \ W O X I @ U Q < U 9 M Y X e \ F A M = @ N W P L T T B Z R ` N N C I G I I G H Q F V N J J M R C > ^ R M Q M U f > B ? F P Y B H F \ M I J U R X X V Q Q H S K L b Q M J L 4 E M S < I I L \ @ R C Z _ Q S O < Q T T N K K Y P M Q M U Y S E N B D ] Y Q V T J ? W F A S O [ Q X \ P [ < I F I F _ W I L X M U b U P D D J H W O J R T J X I N Q Z P L X S M ^ S V [ V ] A I S K L J 8 J M T D X L C L N R J P G G O R B e I V = R ] [ P ^ G K H O S 9 W L V 8 C C C Q E R @ K J U I J a M F H Q J M K M [ J G [ B P L N Y Z I E J X E ^ E U S Q o M T M H F K f M T B K [ M W T G Y V _ ] X N Q ^ ] T G X G E X T O V > W A : G a > [ ] Z M I W H Y Q R U F U P V Z B L F Q T L M R c K : b P c S O P U j N b L R K K J X J I N [ S M F Y ] Q N ? P N T L S H r J J ; b S @ U O ` I V @ ; N R H J H 4 Z L 7 L F K K O Z b D I _ c N X @ P E B J P V P W T R U Y M K ^ C Z H P D [ B L X I L S X C < E N A D X W U N I T W c F N R Z R V W N L [ S W H Y Q o Q = Z S ` a H I d W O L J T Z K P [ O X C F N h @ O Y U P K U O N U F H Q J V L U H X J R P b V I \ R W V G M L \ G S Q P H R K J F E s Y c O ? A X c a R \ R J f U I 9 M < Q J V ] K @ M K R D C T O T b T D O H R X E R E ^ W O J P R B G R F c Q X D ` B B O Q D H ^ X D O G C K D I V R J S R ^ L I ] O V L X S O M P _ G N = H ? Q H ^ U I J U _ S O U E D R G 9 V L E D W I > ` L U J S D B 4 J K B K 0 O @ V ; R 9 L Y _ K T W L R K Q S N C V K ` O T M ; I V K H S N G B E S 7 V E E U R H W A R S Q = H m W O b O O M G c H X E O Q W < C P N ` N N H X M L K U L G A W U G I P f B B @ G R E T J H P U R O F M S V ` ; N Z N B 9 X I L C O ^ Y O L O S ^ A M X R D S R T _ C ? ^ W K Q [ = U Q Y J U U K V G R P I S U M ^ Y S U Q H Q T U S P J K [ O [ E N M P L A Y T < _ 4 L O P M ] H R C = : E H A L [ V R J M M O ? X C F c H I [ Z W Z _ ; ] Z A d G P W Y J f B J K a P X ^ O D P H V F J W N T T R U ] L H H \ M b I V P Q E L S _ K S J R P Q K Y U P E V R @ F T > ] Q O H R K C 1 X Z M M 0 T K R Z R J V > M K B A G 9 O L R M Q L G U J O F Q K Q A M M O M O E P ? T V P V W V F Y : K M G N b M G G N C N ] P D S F M @ N T J H P ` ? ^ W G X Q W V ? D N < P P M W h M W J L W W [ @ C Q M N J H > E Y B A N H P K H ? S ? N I G Y L Y a 4 L F > K N W 9 M A O Y Y L X V X F N T ? Z A V T 9 X O V ? I R N O P V O L E A W N @ S W L O R R Z [ I N ? R B S X T I L 9 C Q L Z K M I H N T F ` S I [ X L ; I = O V V I F J R M S S ^ ] G S L K V h O O V O Q D X E U Z D [ [ I [ _ L Z I d T N P J I Z X 9 U ; Q P A P E L O a X R O M R W ? F E I X C W > T Z P b U V K V H T V \ C N _ _ X N H L I N Y [ R L M U K G E Y ] b h L I J Y Y S K H P F P U H K [ Q 6 W H \ U K K M O Z I X O I ` A P ` S Z Y R U Z ] S @ 6 ] L U e H W M L Z \ R I Q X I T Y ; K J F W Q V O U g X \ E L U X V > L I N b H E C B W V F D H T H D T X _ Z D 8 ] F V K Q W B N M [ G I P O R \ 8 W N _ V X T Y D Q S 3 K K W ? K _ E b M F [ O ^ C K R V W Y T C L Z N N L W K P O R b O > \ I H X N U B U G U W h T V 7 L Z N F K _ @ K i P ? T V I N ? P M P P R L [ J : N D B ` ^ _ V Q H E > P K K G Q M U \ S b ` G Z V [ H 5 K T H Z U f J = I O Y P R R ` I ^ S H F J L B V M ] ? \ \ X O O H H ? Y Z N M L V C > O L V B H B Q Q N ] @ M \ E M Q H [ V M B G J A [ g H L J N S G T W P P E Y F P V M @ a H Q Y U \ [ L M S \ S W B R = D O [ D @ O X C Z N = E K G H H L F L N A ] G T U D L K Q e M M N B I ; 7 T A J E O I E T X T R Q W f K C O Y I O ` Y O U Q J C J W S ` I W P P 9 P I \ N L Q T c W K T Z T S T ? N F U L T Y 4 @ Z L _ ? : S S S ] P X Z P V m W ? ? K K G \ W ] Q V O F H P I J D O O U V U K O ? N N X J R l I Z M O H A N S [ F T N P Q < W @ I Y ] ` ] ` K I W Z Y J C E O O T @ d H \ N L F R Q V K N J N E C U ] Q @ b P G X @ \ N ; ^ D G E U M I T U c K [ R O T \ Y ] ] T ] X B N R _ @ R D P L > Q S N O L D S K N @ Q [ R F ] R P A T c Y B O E ] Q T B C S G R P H S E O O F ] S < _ S X A R = P J L B F W I S H M I K Z S I F K O Q > O Q J c P a X D E D X ` E H J b P @ G N G T = ` A F J P D K T F K Z U L F S G E ` U X \ M I Q P 4 Y G ] G S X H I A H V L M I K J B Q N J P P L U O O > Q S M d 7 D N K ; U K H c [ A N I B Y Q I J L n R ` ^ Q C N Q > J ; O C a g H [ U Q U O N \ J P D ? R P K U M M @ M I M [ G D Q E S ] [ Z ` @ ` = W C J O T Q C N D I O P X V @ X H N X H F M I @ R < P @ T V A O \ 2 : o I < J R U \ a K L F I T V T J X L R P J I U W D W W S M \ F U Z Y J G I = X H S K L C Y ; j L = Y C Z _ [ Q W A \ T U O c e K _ Y R H ^ H B N V G