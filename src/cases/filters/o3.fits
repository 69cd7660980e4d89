SIMPLE  =                    T                                                  BITPIX  =                   16                                                  NAXIS   =                    2                                                  NAXIS1  =                   96                                                  NAXIS2  =                   72                                                  EXPTIME =                   60                                                  DATE-OBS= '2027-01-06T21:04:20'                                                 FILTER  =               'OIII'                                                  END                                                                                                                                                                                                                                                                                                                                                                                                                                                                                                                                                                                                                                                                                                                                                                                                                                                                                                                                                                                                                                                                                                                                                                                                                                                                                                                                                                                                                                                                                                                                                                                                                                                                                                                                                                                                                                                                                                                                                                                                                                                                                                                                                                                                                                                                                                                              \ H Q L K N U W K A M T [ A = X f @ R M ` X K N B a ] L J S X ` O L S V N F Q N V I P K J K T F C U R H D 6 T J G T ^ W ] J Z G U Y N Y X B K G N T H E S ` Q ; H Y S M W Q \ T : V O X [ E L K Q X G P a L B > T L B S K S C O F Z H K = Q U > J L J I P T a ] R J L ] W I V T Z I N V c L I Y C L c P B L M W U M R Y W F Q ; Y > L S ` T < A G P Q P R ] H ^ W U \ F U J ? Y ^ S [ ? X P U G Y I R ? ; J H i P ^ _ T R M [ ` P X F ? J L : j J [ O T N L M U T N Z G U d P T D Q H A ` V L S N F N U P M U \ B T K c 9 Z K G A V ` A L O S K S V P h Z E O F V c T Z 8 O K [ U Q U Z T Q R N G J X W F X T _ U M N X W [ L 9 A Z I I G Z T K W Y K O O > X Z T Z T d Q C _ U H E 6 c N Z N \ F R P J Z A @ P [ ] H A L R Y ^ 3 U ` B O O U G A j Y H K Z ^ C W A @ T N C H I L K P Q K 9 W 7 J Y B ` U ^ H Y I P F = F R [ K ^ N A L O K R Q X L V F F P U ; 9 _ b J P R R T R H E F R U P O U N X C _ ] C H L G S L F Q U Q f K O X S H T V X C R G d Q K D N ? K C V Y I P O E ; W T = I \ Z B G ` B V > N Q N 8 R F O C \ U R 3 ] K U J J M X N S W Q R P X [ F W F K D R V A D P ] J @ G J h J T D > X K \ I L X L _ I T e J \ K Y = F N X T U V F O 9 Q E ] ^ J N Q B G H M J L a h W L K d S Q X K Z \ ? Q [ S E V J A H U [ K G R P I C ? J F E Y U U ` a W _ O N N K Q I R X ^ F M V T H B Q W E \ T K E D D 2 V c E H E N Q [ ? a ^ V : P V M N R a C S M @ G f M U U V O M P S V \ S ? P B N H U S < W H P ^ = T P G J ; P Y _ J E ` T S N M P U [ N R 4 P E K O P V I R F O R [ Z \ W ] ^ G R X B Q V N \ @ : P Z R Q Z 8 J C L I > - B B K J Z T U H S Y Z S H Y ] b B J M P H Y S F K N M K M V K H L [ W J S ^ > R K G S L O W D F T V R G H F R ` R T _ X ` A J R E M [ M Y K F N ^ @ Q O L D S ? T A 6 B A W H U R M R V U H 2 G a K > M A \ T M V \ T _ P I > f V N 7 V A ^ C E G N O Y N S T [ 9 J V V Z M I X U E N H J M L J U J F T Y F 8 ] Q A ` R < D O H B X T V O ^ R I F T ? G R N V ? \ _ I @ B @ T M P R N T K P b U Y T R J F R H J = W T @ M P B S V B > T ^ < 8 @ V O W ^ A P W M R H a ] R Z W I ^ [ \ J C X D P N E W D V L [ N G J D V T : S Q = Q Y < X ; Y W G J @ H U O M @ I M H O : V L f = I X X T S V U P R L Z M M C Q G P F 8 Y P M K V J M d K ` a K H e H L H Q V N Y S M M D V J H Y R N ; 9 C F B T Z H Y K P Q U J U ? Z X ` L ^ L K F U S [ E = Q H G \ V V S P P L M R I E W N L I @ Z = a U _ R I X D X L Z = R Q N B X L Z \ Y C O H J K I H I L _ J P N [ @ R ` l F O l ] S f F I 7 I L T C E C D ] I Q N Z Q 6 M ] I B R Y _ Q R E O J J f T N V N L P Q [ Z V W L E F I P M M _ L ? Q J C @ H J C T < [ X G T V \ J P = V \ ? C H I Z D G V I C ] X ^ U J U J ; [ @ R [ [ f 3 V Z ] L K E L ] ? H W R Q H A X S > Z N A [ V N U P O f P U = G U E F W K \ d B ? W X > F O A R L d F 6 a C R > T a K T H A @ E M R K T O 7 R D X B X A L V X M M \ I I U _ J W M K _ Z R K = Z P ] T \ < [ Q B G > 7 @ X R T [ B V I F Y J ` 5 \ D R W M R H H f h S P G Z V O X \ L Z U J N U J L T i H N S N I R B K U A F N M a [ _ @ i S Q S P Y < Q i U P @ ] X Q d J E K L [ S W ` U P G P U H W L P B > E W Q G J H B T @ K M T L i U K M M H O W Y I I Q T I I 7 O T Q = J X 9 I R E D D L H T U N I R U J G L M P R ] F ; L M Q V S Y N F 3 N O O S M H L ] N F J U M M A o N ] M H R Q R J R H 7 F H M W 4 K F I S [ V O K [ H X : W M F N @ W D H J J [ Q P X R D H G S X X P S R = V I S \ = P H O W R I M D B I U G M Y W P T ` J X M P L S \ T @ A U P c Q N \ J U c L F H a F J O ] K Y Z R D A M I K H L L K Y C O ? O I T O H : P I H e E L C Z M J ] I I N G O O 1 O G ` M O T G H Y E 9 R _ L E E U Z L V N a f J V A U C U S W C Q J O T H T Y O H X R E V X V X W U M W ? I _ X ` G J L ? M Q B E I P g X L O L T [ A L T I S B T C ? G W K S Q : M S D M P _ T K M a P O X E M H K P V > G ? M S E T O f R J = U L X R ` A L X M S C a J _ P A Q ] G X G S L D T N J P P P P [ P R 5 S [ f C D > H M H > a B T K H _ P M R S G V M M Z Y N R R U W R T _ = S T D R F Q S T K P J Y S X M ] d P ] R M N U D M W @ d Q Z S W Q M I ` M S B Q _ Q F L a [ B N L D Y J [ @ S E Q G I J ` T _ A M a \ m J L P L J R D S ` D H J K L R N R T T V R M P ` C d ^ B G M F I Q \ ` : G > B c ` U M N G Q M 8 W Q O Z ^ \ a i G : D N V A L P T D W K O \ N R R T T D i V R ` D F P V E b j A F D I : Q g V W \ B P K F V = E A J I ` P N J T N M A H V V Y T L E S O V K Z [ W V N _ M S C V P V J O i C F U O V M H U J P L F D 9 U R K C P _ U [ O Y V L F U P O N b [ 2 R F S U Q E S D X [ Z D C K U [ \ U d M U Z 8 V _ Y E O C E a [ U O Q K W U W H V U K M E E D = F E m 7 R T Y T W X 9 L e d V Y I ` M I Q J E X S T J L M ] V E P E M P A T c ^ V G Q a S Z ^ B a @ J K X P H N d U G Z J L P \ M b U N Z @ c S M j Y T _ P K O N I I M @ X @ D T ] L O Q G J ? M S S O F G R J F T F L > T U I T T H V T S h K S B ? R Z : G Q T a J M K c d U S I R Y c L R G S D S T K I J T M S T [ D @ \ C T O T ] U H M N P H T R G C F N S R M V \ T J Q O X R N X D R ^ R I Q E K L ` X F F O \ I U W ? E F G ? I ` \ A L [ A R I ; K N G H S Q ; Q S _ Q M G P P B X C N ^ N I ? [ O 8 S ^ L N X ] Q = M U > I ] B E @ E Y V T R N M I P I Y Y E S @ U P > V S A F E F R N ` U Q [ 7 h F J ? M V U S M A c V a I V J C E A E W L I P U R K C = e G O E J b C ` Z K K S N B M M M O K H [ G A X ` B P M Y G < O Y [ Y > W I N H J H A O J X N B G K E V V L K S V M F ^ I K M F a T b G Z X G R V C K O Q M U T P @ T _ F N B V < V L K P T K I @ I Z F G H N S N J U ^ E 6 i K W L Z T T P S O Z K _ K G = I B > ] N O S G U K Y T C U N ? 7 M D M @ \ H S \ J Q C [ G O > R V Q U a M L N M Y L L [ N 6 W @ R E ^ M T M T R I T Z F P O R X Z P X J O V O : d R P J K h V O ? S e T @ W X N D 8 L N C G D a W A N M G d ` F J ] X a X J N ^ I K O G T ; T O J R \ V V a M g N D Q \ P A M B X R X A F P \ E ] N W P Y S L R [ V L T K L H K K A X J [ [ U ` ] F O N Y [ ? M O S ? N S I \ R L M W O P N H G Q ^ R d I ^ X B X Q O S T T G A C R M S W b S I X J E [ R W > _ Q U [ G R J ] @ O Y D J 5 I ; j S L V H G N I N L Q V P Z C O W @ < N L H M S O 7 V I S L I F ; \ P P L \ H I P b U Q L D Z L [ M T 9 E M M T S S V 9 W L D E I E G > L H O < H S [ K N D V e C [ Z O J 9 W f F H T Q L @ P R I M 4 T J N D K E I M K ] F M \ ] T K V F U ] Z 7 L V J H Z L T M I O W F a G L R ` Q O C J b V K B M L V P U K \ W W T P h F [ ` O C b B N L P d e U ` E H Q @ L H ] V c Z I S u V R K R R U I P R o Q W P M N L R N E C O Z @ I F _ d J U G L W C J O R Z = H b ] S R L X S U U I U X J Z F M _ C E K M K ? G F Q Y P I Q O i < _ Q @ @ G N S H Y M N V M Q > C I O X G T \ @ P ] R S Z O h [ M P S A U ` P A W H N h S C Q T _ S ^ G E L R B S W M K E D A Y G ` L I H N [ ? O J Z M = P H Q ` J T S E Y I U M T \ K N L Q a N O I [ W G N L D T L N F I ] W d @ J R N R P ^ S [ ] E ^ 9 M R K S C > V X Q T 1 U G G ] Q @ B 9 D O 1 E J Q J D W _ X B > N P C _ W L Z V S I O L X f K M M ^ I Q D K [ T a W S F Z H W S \ F R A X 1 [ W a _ U M d ^ X O B H I L G Y K Q E T E F R S a : ^ > M 9 Y < G I V a P L ] X = U I @ ^ F ] @ J N U P N U J ? \ E L P ; W O T 5 E F V S Q Z P H @ Q M C @ D U M R G F [ _ \ K A G @ E G K R P H M I S Q ` V F P E a Y C M O [ S G R B O O F P _ K V K Q U A > 6 \ @ L Y F R Q 7 L N H = X N U J M D H V F A O Q N ] L a Z [ K R > M Z I j W E L U \ X C @ D Q L T N b D O A V G X T W H A J S E ] > T K : K \ B L Z U J F R M U W G M 6 _ R C J H Y 7 l Z ^ E H W R B > f D Q Y U F F H [ < K T T J C C O P M R X R R B B N G E N ? Q U G ] _ I W R ^ D K S ^ J Q S O H M C R V X M = E B M \ K h R I e S I W T @ L V T L W L ] i G N E P J _ Y O ? O b S M ] J F [ U R M E \ G Q \ W T S C G = J S K V Q I V I J N T Q l L W S T B O X T ] H G ] L V ` P K [ A V X P H i N Y H D 9 > O V \ O H ` R @ G E O N P W X V Q D p G ^ Y \ P > F U c V W _ Z I Z T L Y P M _ R < S = B W [ b ^ b V N M D p ] _ D M V M Q E E X K = M Z X T P H V W H = N K M Q = O Q X F L = G U M U G S S C P ` = N = L N D B L V V [ ^ N D Z E J < I W Q T O Q S K Y W T < T < Z _ L [ W R A C W P Y X Y M 6 Y Q Q P 9 J H W L Z N B P U F G P a V W N V [ P F ` b U ^ S R T D : R W V _ ` H P L Y T D Z B K N P \ O E K R I F V R ` T a = Y @ Y N F H ^ N P I C F Q I N L X _ N H D ^ A V F K J O H S M T O N Q E Q H S L O J W I W [ E L Y L I ^ ? L N N H U R W \ R 6 L c Y U P O R G L i S @ F K e C A K O Q W R ^ > S I [ d R c U N I T R V R Y @ L > R O Y O P H D W K ; N \ T M N A ^ X V Y S H I K Q G C I M S Q G P Y H ` P ` K U E E M F N M Q I E J F I M M N R 9 [ I J \ C X O Q T U K N \ V Q X 3 V M X S U U E ; ? F R [ R V L ` W K W W O O X M H Q G G J L f c L R ` V L X G @ W D U X c E E S S J P R G K X ] Y O H D ] Q b D B Z H L e L O @ I T Q ] Q I M X D L d W M S T J S W V D K [ ^ _ e F Z L J M Q Q G > P ^ F K b G P i I S d X O I D 8 K S Q _ Y V J O i J C > 8 M _ Y L M L U V N ] Y > A U > N H K P J W X P X C Q T H N U > L ^ X J J ] ? P K X B C N [ U C H T C L Q P J J S X N O : C V L F M b K ` J U O @ P 2 J V R h I R ; H \ L O Q U Z G G Y Q J P M P J H X Z J D V K X Q V I L ^ W Q _ W G J [ Z = T R O V M E T I Q d _ H [ ] O X R = X N R P e S X D L E G K W K 6 J I S T ; S @ S I T 7 Y K O Z N \ ? g C H N F L L ` _ M a B L T M Y E H W ] = U Q Q N [ = D Q H F U C T T O K W T > U 7 J U X D Q D M E M P V O F D @ Z @ G C H E K V ` A Q Z T U U D P \ F J = ? I > ? T W ] V Y [ V I ? K R K O F S T N V \ I N F N @ E R N U U T N ] Z 7 P N F W Q U U Q I T N U I I K M N P O X \ > Y X E \ N C H ? 9 S R F ^ S M I V E ^ U U F b h I J b K K Q Q \ F N O N T C S S U I N Y W T T L < P Q e Z L X N Q [ a L O O D M D ? Z U O e M A U W = Q ` K A O J L ? R \ X U a H P O K K Q E F T L L K Z N U A R G M O X I > X [ a M Z Q _ E _ G P U L W ] a X X R c T b H I = d H J V V Z [ A X 9 U G E \ a ` O K M E N F 8 X ^ X L ] E P ] Y C S R M L S c @ W R O B N I R N G O E R L J H P R H J E ? G N R R = V X F W I S E V X ? G U U M M I N M P b R @ U H B U [ A C J V O M X A P J J j T X F R R N G _ Z G ? I 9 E d Q M S O D T Y H B U c O Q N Z O A L T A L Y Q O H L H ? _ E U M R S Y = O ; C Y R Z H W _ U : G H > U T S \ L H P S I X U X Q Y K O O M ^ O F ^ Y L H L T J I J W X I F S T U M T I N [ I M ] ] S K K O L H M K c W F R P P G M V V \ e O P G J L _ O T T L G O W F V a I @ V [ J N a J C U S H J B 8 K N P B D L X W V Z Q R @ R W I R K G \ \ E K Z G P K V Q Q I ^ ` _ Q g D U H R b I N M Y I 5 I G C I P c Z > N Y S I S I L D S O O E N Z Q F Q X J A A T W \ ` H Q F Z E [ Q N a T E \ B < L F M \ [ ^ I = N ] N G P Q B M U Y J P I N K V O R S Q Q Q G < D N c M Z N ` D : N b O I N S U T E O T F D J Y W P X S = T O N F A I M ^ O J P V I V Z O J U J B \ K F S S U T T Y S B Q L = J R P B a V ` N O U 8 M M Z M T N q < ^ G < N P M Z J S E V Q R F I X Q S T F S U S _ E I [ I O g M N S P N N a ] R N O Q O ] M D F B S @ N Y T ] < O Q 9 X S H P L E P J G T W X J N M E = Q T C J \ D I D M G = K W X ] I Y W K L N J R G H X T _ V G J @ U S J Z D B ? G N H W I H L S [ L X J Z P K < N O L G \ I V M L N R _ N H B ^ [ > Y ? E T \ K 3 ? U ` S C S ` T ] J \ F [ D C [ 9 L P Y ^ R \ a J W P T R > Q P T V G @ L U G D H K [ C J J Q N J Q C Y Y > E G T K : W ] T ? L L N F ? ^ G I V B 7 V \ G N W U G V H M T X Z > > C = R R L T J Q O O O J / U L B Q C ^ S P N O M E Q 8 S C K O D W 8 R P M \ D R E N C \ J M E N V T @ Z R T J G ] F R E C W E R K N J K d H Y O G O L K P W d W Y ? N M A k V P N 8 U M Z E M V C Q O V L H I G F Q O U X O C ] G K ] X T [ T J A C K R T F L G P E X V H _ Q F L D R K A N S R A a a T W S K b e J K I Z K I G L K Y = d Y O R Y O @ E R [ S I E Q G U G ^ L K P G P S c J N T P G ? T L Q O X O O 9 L N Z S R S Q N J G ; A G T I K M W I Y O A V K Y I O Z L R f T O Z H A D K L J M a D I W O \ L V R Y [ L ^ G ` P Z ? Q A [ P \ A O \ I H B O X J S D J [ ] X J U N E P T U \ U b A K K Y = S f V R I U B R M T L Q G > V T M F R I P Y M P K H S P i T K I S Z Y I K T M Z P S L e \ F ] Z I X W M < Z U > M M L Q U L V K L P N E O H b L B U A O J P G S ] T K K X H W N W P P W L L L 9 M ? Q E S G N I V J I H O [ ] < K ] U \ E J K V P C X E X S Z K S > L = K [ P R U \ I Z F L Z P @ V X M F Z P W N D E > U > E L R B \ N I D X U Q S = V B V = [ Q Y U N V L G ^ M V I H B R I I P [ ? ] ^ h i ? W V E F g P K a Q M L Q S N N \ f c L K M T V F Z > H < W H [ A J E M U S X @ N \ U U a I Q H [ U G B L V 1 R G \ T F E \ V T [ ? P > K A H M C \ a P M F b Q ` T L P F E ^ F U F N = a a S [ ` Z U M H D O E V ` I W ] E S A b P F J L H B : S h T P J L S T T R M K R U F O T S E \ K [ P G S J W M ^ Z R e P R V F N W J T V P O 6 C c P T I C [ C < R N ] V F ^ D K e C U X Q ] R h X d : R L _ U 9 Q E X M C b W Q G O X H b R S L O > = I Q ` N B = X S M O N I _ N Z L M M U P Z N N R \ R Q D = O < H J T K ; Z [ N O W D ` I O B L W K M N < F \ C D N > J S J I P L M T < Q 9 b P Q R V O ; R N U T L K @ I d Q R ? A c Z Z f M \ O O ? N M Y S a @ = R D ? K R O [ T V H G A N W N U C M D I R L P X Q Q Q V Z K M c ` S K M M L X O V P L 7 O R f S Y R D T E L [ Y b d R Q F H U B M C G F H D P 3 E ? G J L T P W C H ] H ^ K B ^ D R Q W N Z V ; < W J V N > E G [ P R E U X V N K D M e \ R T T O Y Z J R S W N S O I R V F X T O K S J U L _ B T Z : ] W Z D P _ N Z M > @ a C Y V R V F W a T ` S H 8 H ? B Y A I L D M F Z Z O P N L O I F Y P L S 0 J B [ V Q O W Q C S R \ < L R G X T V O W P D ^ P i M ? R T 9 P Z O Z X J O I J Q D a A N J U F @ I @ \ Q P L W W N [ P a G V @ L R I R O A E T c Q ] [ G N E N H K N F B W [ T B Q A \ H X A N O W [ P f K [ M a X A Q @ X Q F F H d C H G V B J ? R V V V X @ G G N Y T J 4 E K Q Q @ _ U N K Z L E < J E L H G E H F ` Q > Z Y V D W M K \ O P M O G C K E E V N H ? O H ` T ; T L P K S P ] T K L ? a J R B b [ Q = I I ] Q B V G U S _ Q O L T ? Q Y G P V a U K d R T T O O ` L P V a W F a U ? S K N N S M W D J X 1 O ` N J F L V B S H K T J C b P Z S O G C I I S C M Z P : I N U J K F U H _ T I P ` V L R R F 6 H I H L Y P C M Y P P Q D 9 R J N F P O ] X K ^ \ N F F R N R Z T R : L H \ < S O D b X A G M F R P A Q H P C H ; X H S @ R Y ` S W 7 V I P _ L N H H X F J N Y E W k Z e V M Q Y R Q Q U G X \ Z B O P D O T C \ X H W D @ M S E J G I ] 8 \ Y F T b T L K G M d Y ; L K 9 X [ B @ V h _ S P Q X ? F B \ _ K R P \ D _ M Z R L R 8 Q L J Z K C Q G f _ F A [ < G X 8 J L E T M I D S V N W V T M Y 4 E U V N S R F Q P R G O A Q M J \ H W R