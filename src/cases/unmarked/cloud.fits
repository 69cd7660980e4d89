SIMPLE  =                    T                                                  BITPIX  =                   16                                                  NAXIS   =                    2                                                  NAXIS1  =                   96                                                  NAXIS2  =                   72                                                  EXPTIME =                   60                                                  DATE-OBS= '2027-01-06T21:00:00'                                                 END                                                                                                                                                                                                                                                                                                                                                                                                                                                                                                                                                                                                                                                                                                                                                                                                                                                                                                                                                                                                                                                                                                                                                                                                                                                                                                                                                                                                                                                                                                                                                                                                                                                                                                                                                                                                                                                                                                                                                                                                                                                                                                                                                                                                                                                                                                                                                                                                              I K J a K J d B ; 7 N X L ` J O Z ; J > N H g U Y N ] I J L R N G 9 ] L T ; : V Q U D H W ` R S W Q I W S O J B H > \ G H Q S W \ K D Q B ] X T P N Z E ^ F P N W I H M J I R Z S F U A D ` O _ ^ H T f E G X W P d N d ^ G M K T E S V B c O M P M I F U U O K D L H Q D B F 9 N U E E ] S ` U F I L : F G : Z Y S R L L ^ X W h T Q [ R Z X ` R Y Q G R ^ Q F Q < N R Y W L Z G @ J M G J P ; Y U F E ] W C X T d O F M Q A Q K P C M V U 3 B U M ^ V O R U M ? O ^ L ` O Q U O S a J V = > [ R E H M M B _ C U W A L W W b N Y U E M W f K P : G ^ Z S [ _ N E \ ; L R L G U M h L 6 A T C O J ^ F Q H L R E = K F T N V = G L U K [ G ] N : M R H T O H Q P g K M G P H R H D ^ F K < M N Q T Y H m V Z T Y c N M N F = p B T U \ U W L V J J @ O M ^ ` D @ Q 3 @ G L O R ^ H K H _ R S Z E J U V Q I : J @ T T X Z X I ? Q B G G < P d P O J Z H T U J O S \ V r W ^ I = D C K B U O R T M S A H B W @ T V O J \ E ^ T R F T a A e K N Y L ^ N T K N X M G E : R c V L V P Q b ^ / W V = [ M < H @ ] V S L O \ L D M Q M P H Y Z ] _ M K K I ; [ i D O J N T _ H G V 9 ; E N R W Y K F K P U V X 8 R \ G L J N R W [ _ X M V H Z Z R N W H L T L Y Y _ N O K L = ] e P [ K B S H I S B H Q 8 C B T P [ K T Q K G Q W P _ _ K S G Y W Z Q K @ T L Q a R D W S [ N E > E H M Z I Q V I P I R D E C S Z L R F [ I C T O W N N I M M A J L O O C ^ e W N L U R I S Q K P W M Q : P o U K P K N O J I X S P [ Y C O < N U T J W L E b C P K M G D Z O V M K E D W T T P E I [ [ Q D H S S Q S G J T V T Q O B P I G Z H e @ U 9 M X Y K U R N E \ G K O J J : P J L Q M L S Y H M I R H Q V N Y W K F S U R R S H W O U Z I V ` X A b B N @ U I M K @ Y 8 P ] F Q I M _ : P P T S E M D P K L U ` 7 C R E ` N N X P D O ^ W _ S L B b P I L R I U D > R B I Z U K : J Q H R V J W V M ] Q T \ S Q J F T H Q T g _ P I C L [ U R T X L r H N A > ? F F R W U J ? ` . N 3 < O ; G ; A : N R N B O V V H W ^ [ Q J m T P O _ Q X H [ c Q [ b U O U ] K W O K @ R U L H D K L G 8 O M S K E G N D Z V R T K G O E S a P O > L D J B I U M V V j E Z F X G Z [ ; G K E R S W Z R J N T I L Z T G R N F \ = W F O S J K G I W d E S = T Y ? Q R L V W P C X \ A H V ] H J J R H J X P L F N H a R Q N I O T W S P [ J Y P V S X I J k X @ E B [ P R P D J P L a T K M J ` K F N V R J Q K N \ > V N Z K R U M W F X R c 0 Y K ] G F S S K @ Y H P P P H G = \ P = D ` [ X A U L Q J T ] X a [ W [ T U P B c Z [ E N T P S = I U T V K L M C I C < @ J T V G V F I F G K K J K R U = K U ^ H X T G \ Y X W S < J L 7 A N T X I N ` I O G N M V 9 D K F K Y X S G M T U Q B @ L V @ 9 ] Q Z F T _ I M [ S A P Q R V U b D K E J H N O G Z N \ Y P > @ J F V L V H A R T ? _ d = M N N Y Q V P : R Z Y Z T S Z O Q G H = G C j L M L V U T X W B T ? P D ^ O E X [ R M _ K R O Y J O V E 9 V H G O K L T d F X Y Q M J X ] H V ] S M M P J J . A S ` T I Y N S g N L L U P W Y K F U [ R W Y T J N [ T [ G B D C M P O L K Z Q C R I T Z X H I V ` E \ D K N P o ^ O V L U [ S \ U T R ? 8 E G L J Y _ S W L Y V ? X F Z I O U O F X H R > D V Q U K ? Q W Y P _ O X M S > A I H E V P J U L A X 9 ` a L ] < F P E R T Q Y R A J G R I R H O ? D V V R R O X K f Y Y B Q ^ [ L c Q Q X M U T O = N C F L F g g E c L G M S ; ^ \ Z I N @ W K V A P \ d S M V S I C G Q Q S ] n C S C < @ b I T Y c X ^ \ c M V D [ V G H ] R N R S @ R W L S P D I Y G J Z U F I < c K V V V H ] K a R A T T Q ? S I O H Q L M R Q N L L L G Q F H L M T T N < ^ N I W J I ; X G S ; J P C U a L 4 L N U ^ O T = b N C P B @ M T = S X J ] G T H [ S U M 6 E d U H C P I W G R > ^ R W W R N Q Q K F > X F F 2 ^ G [ N G L F O Q N K T X Q P I Y N W ^ Q U L C M H U I G A H R Y A T F T P O F U ^ O [ _ N D Q ] O P D C L m 9 S U N ] P C ^ K W P K L C A L W E N K U ` P J V ` M B > K N K Q P O X Y U B O H Q = K M J R B I Q R J R T D V V O K U B Y L Q R Z < P \ ] X P 6 _ I M R J H Q K P \ Q F J O S R V N Y M V U Q S \ T Z R T Q W D \ S e C F D P G B S N O ^ X ^ N T Y Y a Y V A P [ W J = N R U = J X V K Z X Q X a D [ P J V H O X V T I S M V _ d N ? i J X Y S 2 P B W @ W B B M G C K T D Q f c 2 J S N ] F L F Y C M P O C > O T Z = U R B P E N I K Z K Z R K @ c O J G T S H B C R U R R M K Q ; V 5 O 7 O ^ L O K J K ` ` B S J F ^ W J G O X H = O L ? @ O H J N Y R I Y O M d I P G O [ I Y E C N M 9 Q P B \ N B R Q N N I E ] V ] Y R Q X F Y L J K B P B = M ] G Q L U W A 7 Z W ? I P W K M I ? ^ O U O F I H \ U J R E S B L N T I J E N T [ X V E I V J M O Y J V L P U E A O S F C Q W C P U L N O ` J ] > F M M J ` B = W ] K N L J D V H [ Z N Y U ] B C D T @ Y R K = T O G A E N U f I Q U ^ I F H Z I ] F I ^ J F R T _ N \ J M A N K P T I T < ] G K I I S N U V T X a P O 8 Q B N I N 9 G N X \ ` C W = J R P \ B ^ > > [ X ] N N K H M Y b S U N X I Y N V m E 8 S T K C X < H < W M X Q V \ S T A J Q K [ ? L M L C I K T G M P I H H b V Y K M N 3 S P Y P I X \ T U H A ] H T E 9 L P G K ; F F ; D Y C H d ^ W G R O C F A ] H P A E G e L H [ \ M S L G c H ^ U Q X > S E J _ B F D Y W 7 E T d K U E m I N P K D c U F ] \ V Q L 7 N \ Q S F E E O X T D H W 9 R [ S R \ J J F \ F U U ; O _ W B > [ N Y P E E H c P Q ` X R W C V N M P A K M O O U > E M @ T ? T 0 G ? P Y A P V N O I X Z Y R O S d Q X T I G H W E I D U A C F a E N T ` Z Q H S M Q L F C M W ; X L Q T \ P T R U @ L G W W O H N W f W V > e B T R K H _ Q L X P U M _ Y K W Q D F C U P R S P N D C W W S [ O J Y @ L E L T U a J H Q c Z R I P W O [ T Z D E ^ B \ \ ^ ? W T J B [ N [ O U O A G _ H ? C _ D E N h L M G O V Y W Y K O G T H L T ^ \ K a H S W = T O M S G L B P b R X P R D E V M Q H T J R G ; K F K I X A I F T D P F L = V B M _ Q X K L P T T X G O M O P Q ` J D R C Y F P X Z O O O Y H Q I Q P Q U Y L Q ; ? Q Q S D M B P V S R c Z ^ A J E J Z G c G I X G ? Q = T E O U X O W N S R C P Q 7 J L D R S O O H G U ; [ V Y ` L J G a O M 7 F H A R Z J < C F H J D M Y Q ? D P V T N U J X B S P X J F K T Y Q C X W I S _ F V L J E Q O F F V E \ Q H C I g Q U > \ X R 2 V H N [ R W = N X Q _ K \ Q S G Z Y W L W S U S e N Z O ] K D d Q O J E ^ M U F f I > S U L Y F V P U R X Q M H E C Q R M T I M K X M \ Y F T U K ? R R I F N W b D W > I ? [ N ^ R \ Q ^ V [ A R V O \ Y Q R D = B M Z T M I I O N A P K @ Q K ^ P M P K O T 9 G Y U K T M ] K U U a S \ F : K P G T R G ? R H U N K M M [ S ` T A P O ` _ O O P ^ J Y C K P K W A R J _ T : R K H F J @ ` ` N N G ^ G d J W I K B X ^ Y V J R e H A b L S T F K 3 ] < : b V L _ d M D O I B [ P @ 4 D _ L J _ O < K W J Q P V D U B O R R V W U R X J V S Q N V K [ D Y J L E I E < S F K V ] b T V L K R I L I H W Q A E G X ` W e H B O K Q U K P M K U L K F P N N 9 T ; W a W E L I J C h K D T Z G E O > _ E V N ^ G B 4 Q G L B T F X ] O \ R R K : E H P G _ N N B N C R > ] T b = 8 U R D e M H J L Q J M J H Z M R X U G N ^ E ; M E L e M O X Q b X N L J K W F X > = _ K = T < 5 ^ D [ G [ ? E ? M G F G [ = Y I N T Z J P W K N I ; W V @ S L F E C U R c ^ C ] R P _ R = K F G F M S Y = S M H ] L F ^ i G Y J 7 _ U G T O V B I V V W 8 \ : U @ J D > G M G T 6 O D ; D F V K H = V [ O ^ a I X I N K L ] < Y Z T J A Q T W O P R H D G ? Q G \ T ^ K ` \ V Z M W M _ M ` U J F S Q @ H L V I Q X M C O P E N S O P M K V E I K P V E S D S A = _ L V L D > N P E T S S I ^ Z K S ` : R O D U R Z X E Z R H G V ` O R J J M P W b E R H C Y L N L ^ S O @ K C \ U b d E [ S G Q V O ] Q S O O M [ ^ M M O B O I X 8 R O M Q N W J Q > L B A N K @ I O P C O U S > X L P g G X W ? C L V F L C G Q P L M C U ] M H Z N c Q U J V X J P C = S F O V J H Y P G R C L N J @ Y S V W J 7 [ M B @ G Q R \ M K N Q F k b P Q ` U ] O V B L R a ^ I Z W D M O H V W H P X O M < Q f T V S M I P M T Q P A P ` ? Q Y R J = L 9 H T K T \ C F L = V R K N R ] H X R Z P i [ V K Q E E B G W < K M @ Y W d K O O = d 9 O K > N N Q W C > S V X U a C L U R > K K V J O O O E Q S \ V = R S P a X W K S F K < Y b T a ] G R Q ] ` X D N B C M G L C U E L O [ X Y W T 6 N ] \ D M A P V I U Q Q X 8 I K L A b Y L X S T U [ E Z Q Q Q H N O T O T Q Y [ E P W H M O , < N I E ^ K : M E K S R T Q T a ` W M X S ? F Q O a L ` E J Y R M W I [ F F W P S K P P T H E L U \ M W \ = N P d G C J R R Q U K Q N J Q J _ d B Q D U > P Q @ Y U F R U O G T V O A P S K D G 8 X O I N Z > T W ? W F L V E L J S L 9 B C I O S \ N I D F ` N D L V ] O P ^ > U F ` R K K S ? J ] O S \ E : ` X E [ R R ` D Y Q 3 I Z [ G B M K B Z [ X \ V M T S Q > R D R Z V Q W ^ W S G T P T < @ K E > 4 Z < d I J U H V G U ` G E Z [ P M R J M G ; M V J ^ K X = ^ M U R U S b R E @ W R ] Q D V Q H ] J I O M W V 7 [ O d H S L G V U H P Q N K P H B @ M G G O D [ E P U O T X R I ? J Q I F J Z V b C U Y Q > B K L J O < = D N T c S P N L W U H b R Q [ D I I ? V B U ] Y G N S K A Q \ J U P I F D ? V K O B E E M ^ M L L L H ^ [ E N [ F E 2 F R O C [ L F N K ; U J A ] F G X [ \ @ I Q ] V P V M V U M T : Q K A A Q G G M < F N N B R A L R > O I i H S T K _ F P G H K < D O O X \ O A O 6 I > D h Z O P Y ^ I U N B 0 O F Y S F < \ H U G H S b @ O H S D T O S > P F Q J C a Y Y O G Z T U M V C _ \ H W a N J S I H V F G N \ V H U P O a T K K H Y Y R F L F V K : J X _ e K A F H F Z T T P T E W A @ S \ R M Q @ ^ N T M F T S W \ P G Y K @ J I b P \ K ] H P 2 R [ U P T V P a ? D I V V h I K I X E L k I I C G @ V J L C G Y < N H I P T L T a U _ Y H B [ M D L = Y ` Q E I T S F D K I G ` N Q D @ X C P Q U K O V E > K A Z W d B I M U M ` Z Y Q B T U J Y B F K F T D C D O K N W C _ [ B K M = D L @ O V T ` E J Q O U > 3 M H [ G Q = k N > _ E K [ = X P P I Q N L D ` = X I ^ ? W h T W Z I M ? T P P U M R M ] A W J P N Z ? N M S D Y ] ^ Q C W \ P N I V X A K P L ^ B P M [ F ^ S K K R G N C W F K W V L \ S K Q S J E R \ K N @ S Q P E X A E W J C B S R F 7 e L = U : E < [ F Q @ k W > T L J K Q ^ _ J T U 6 H X O 1 Q G O V S K _ I X O U Z A h Q S A S B L \ L T P H [ > \ _ I R I W Z V K U E F D P Q T ] Y j S ? E P E Y H _ D C A S N J I S L [ ? K U @ Z \ [ H = E X \ Q X ] _ V S T E G ] C Z O Y Y L K R M I O [ L O Y S Q [ I S [ O U F ? L X 5 G [ P Y X W K Q W Y C Y K V D L N M L c G C L M R S [ Q D I N X Q L O T ? R V V L L B K T J Z c M Z Q _ A b T P P ^ \ B _ B M I Y 9 Z C [ R N [ S M G I S Q > N H M M K T M a a R Y W F A I r _ N K T ^ V Q N ` B A T K 6 A P H K Q O Z H I S [ O > Y Y f H E A O E Q R ; V J K P P R P U P J G Q F Z X U V Y U Q A ] Q d K ^ J 3 S K T 7 M ; 2 ^ T [ X F \ J D ; Y M C I Y N R W I P Y O D W J U D Z M C W U N X E M > V F R T J B G L Z K I B P L C L ` g ; E < [ Y _ L V K H [ D / N D M P F H S Q A U W B ; [ H I V ? N Z S N L O Q = K M M F Q I ] A S ] W N ` Q R Y D [ ] X < C M < U M J N R K I O Z D J P S S Z G H M O M C ^ F ? S N ` R R P J R F K ? Y R G J F M O F ^ = P W F B c N M Q G N T 8 ` > R J S D N O K F W R C P [ N D U O U Z Q R X T C 8 K Y O Q b < S J Q R B I @ U U L S I ^ E D J E U B C @ N O B V H G L Z P K O O L I O U R ] V . N A M S V G N Q E Z D S X G M A M P T Q Y E W N E N ; N J E O X K Q f H N I N ] H Z L \ Z O V M 4 ^ C E W C M P L E = A X W A J d N G b W P U L K ^ Y I S R J Z F [ < G I Q O _ P Z K I D L X K A Z M J O Q Q K b O + ; U @ \ S N D \ S = < Q c R ] A T ] C E 8 L I H ] M U = V _ G H X S H U K D ] b Z ^ D W R H E F U D E I P V b g G h M K K H k _ K X F R C Q U F B R ] L L 1 W T K I X K C W V U [ ? ] K H h R Z G G K _ I N B O V T C J F E R [ G U [ I O N A Q J C T M [ I M I R I M K P S E V M H R T Z R P R @ D O J N S A T ] ] T Q B J V W Q N Q J H O J X H E _ F V S M ^ > V T W R W Y R M ] ] L a I I P C ] J \ N T R R J O M B [ H H O V G K a C F H A N 9 S P Q H D J N L Q Q F R S ; T F K D M F = S X Q H F O P > K A E ^ S \ G R [ O S ? O N K G L L ^ L A R > O @ 3 ` Q Z L F V U O E ^ T I D L Z @ Q X N B R V K N Z V R E Y N A U J H N ^ S ? S F Q : A A = X Y \ K S S Z T K K M O V L G Q U A M T l T Q V D > F L 9 V > I g R ; O G M ? \ R O Z C P ` C G J Z Y D > M \ W ` b F V ? M Y S A ] G ? c F X H J T X Z R O G O ; b M G Y d c B \ F V E V ? P T W J M O N Y : S M H N F F J N c @ R P c C S J P L I O \ R N S > B O N G L T A P 1 R U Y > H K E = H R Z J Z @ M 8 Q U S M Q > L N Q S Z R T I P U A X I R F E \ N M Y T W V S X ] ` M R L ` J < P O W T \ Q R V U K W I R [ L K G S X D C f M K T Q X Q E M Y T G _ P U P R T W P P C _ d _ [ C W S R N V K N K T M N 8 A Z ` @ K M O W O J I k [ Q L N O K J E O B U U ? S V L I R F Z Q H U I O 7 X i < < M L N ? O H N C I W P T R L = Z N H X M M L P R L N F M E O C ? T J N P M A S N l ? S U L C J I ^ @ Q S @ G O M K W U F K V V E Z P Y R V K K K Q A W 8 M I W P ? E N d Q Z Q S T R H F W I B K ` O U N K Y H S W U W U V N V S P S O O H X N R X O L M F L M M B ? F H M R T N J P D T A W a V R S B I P R M K T Q S F V Y X S J P J _ Y < Z m L J P F F U E [ Q K I J D C L U [ H \ [ P S N J K V = C S Y M K M Q I W O P F Y \ D ] E ? ^ L T T T M 9 K @ B H D L < U R O K L R V P B S I U S Z R V O C B V L [ X U ; A @ M W 4 = Q R P T P N T I D P ] P ; O D X E Y M B K R Z K > L Y O J X N J R O K B X F H G S P \ 9 S U \ J L a K U H H A F N K H N P a T L K Y X A T Q Q T Y ] \ c V [ a I S F J Z [ < [ \ J F W X K I Q Q _ M X G O O S Y c T F R W K F J K L 6 W R \ O S L I F N ] [ R G Q e J R M f L I Q E V = A K E P P O J T S @ U V N 7 M T M F j N F A V E Q [ P ; G H T G I [ I H Z L R T V O L D A P H D ` U B J R G S : O P F X P S M X [ / M L K M ] Q D E Q U ] H Q ? G T 9 J T P L L A ] L V I G N D ^ Y R R F F O L R Q B L J 8 K H Y _ M M M Z : _ f P T R L Z K M R = M U O X K P c = N M P D P B G W P P T R Y M A J M C K E S M \ L W H R H N B C P A K d Y ? O J W O R W D ; J M L U V G K = F W V H _ F m P E S U O I Q 6 Q I G H O J ; E J M ^ Z L L L U Y M ? X J S P \ R P Y X I O ? \ U W P V Q K ] J D O I F T O N N J H 9 W X O ? ? R V > T K F [ N J O J N S > O T I ? J P D G C M Q R W M P C J H 7 \ O 9 Z k P N c Y X = L @ = G V T M U M M M N T I Y N N J V N F [ E = Q N E M R [ P E L Q I @ G M S [ T Q M A M N Y A I q 8 T I P M N H L U _ U h S X O T K B \ O R Q G O B W N M O O _ N \ I G U P ; F D 7 \ V A P P W D J K Z R E X P A I P K U L c K R X X Y d X @ M Q \ T Q [ F V \ N H M O P V T ? M Z e H A J S Y S C D W T L U X _ O Q N K Q V K R R R J M Q W P U N W Y W \ W > = D V K U a K T F I X N C 0 U Q K Q J O G J \ P R K O Q R ` @ c U M S S I g P \ Q E D J ] P L E L A D [ [ ] D R F d O P U l V