SIMPLE  =                    T                                                  BITPIX  =                   16                                                  NAXIS   =                    2                                                  NAXIS1  =                   96                                                  NAXIS2  =                   72                                                  EXPTIME =                   60                                                  DATE-OBS= '2027-01-06T21:01:05'                                                 END                                                                                                                                                                                                                                                                                                                                                                                                                                                                                                                                                                                                                                                                                                                                                                                                                                                                                                                                                                                                                                                                                                                                                                                                                                                                                                                                                                                                                                                                                                                                                                                                                                                                                                                                                                                                                                                                                                                                                                                                                                                                                                                                                                                                                                                                                                                                                                                                              @ S W X P L h a P I R ; = S _ R @ S R P 7 V F Q O c I D 9 S U T R V N ^ S U R U K d H Q S S D W L N U L @ 7 P L A R L M _ B G c J F Y C F I J L W P N K ? M W U N [ N P M V @ Q B \ W T L M H B R < C c ` N L X 9 \ L S R L a M N O ^ R V W U ? T W Z O T D S ; X F W L F K R I R N L F [ a W U V O \ < I S L V = ^ 8 9 X L ` K M I R W ? R O Q J [ Q T B M A ^ O 5 D Q U U Z H B K E S J U Y P U \ G G I Q < L B M M > N K M n Y T X K G B K T \ [ E c R D F J E X d I I I F Y Q D K ? I : K B S S F Q N E _ ` ` O N G J S M F Q a : ? D K S F _ O Z B G P > _ O L T . D M G L L A T E ? Y G D 9 M U C Q N A G B R N D ^ L a J V U _ S ? Q R K B G = W T W R N M c ? D L Q c L @ L U ` > M [ W M Z L V ^ O R T W S Q C b K ^ E D W T M K C X M N Q R _ L < M W O [ L P N e ; Q W W L E J T S T > g J H G S d R E _ C N _ Q O K ; * V O P J T S G G K O L L H P ? b Q [ P U E M F K O W V Q U P D K h F R N R a K [ K X E T b I L T Q O P R M T O h V U X E X @ V G G H P H L ] ] C O A P O N I ^ O I W U ` E V K V N L O N C S J Z J [ I < C ] M [ : = L Z N D c [ H ^ N J L V ` K ] \ G Z R L ` ] M P @ H ] M K J S P L P b O F ^ W B @ l H P O : I H P @ F E V L X K U [ R P V J 3 G C N N L W T H Q L c Z F I P P E Q a K I L c I E F : [ ? N L N G P P a I L G K P N V D V O H Q _ \ R O E Z V R E K c E P F O P F > < \ M B B U J = Q F E C K Q e P = M J V G I K ] S V V T Q N N P @ S X L V O G D I M L F Q [ D P T N H A V J W E H M N M P C S Q K R N N > < L P C F _ J W U \ Z X E F W F > V S D V U J I S M P H B A O G P Q Q T O K T N = S H a Y m N X B E ] Q I O T ? > W Y D U G Z N d S O H V P Z \ T 7 C C Y R O D B H N S U W O U a c M V d X U G N X U P K J R O V a \ M l J a G = H U I V < A 8 S R V A U Z U N C Q Z J L F ; O I U V G W K V I M R L T N Q A d W U L J ^ M X V M [ C O J N G X a O Q J Z a G Q R P Q W V H V @ R M V X E S P Z F G T L P Q T R = U Y I b D O ] c a K [ S E X O T F _ Z P X W R V R Z T F C \ j ` U ^ Y L H G G Q X Q j M Q 6 \ H ? I ] G F S O ; Z L T [ C J N L W Y > E Y P T T H D G E S R R Y J ] B G S Z P K ] H T F R K \ G O N 8 O I T O X J L T = @ Z d S K W N ; @ X M P N J K ` M P Z ~ ~ ~ _ W N H F U b J F S A K D E C G R M \ B E Y d Q F D M N S R P B O i @ ] Q O Z Y K F > J T M M P U I Q A J H L G S S T H R M ^ c ^ ; W \ Z V D L V Y N T M R 7 c R ] O V V Q L L O Y \ ~ ~!W!~!K ~ k _ T M G R I T ? U U K X T J T E F O X R P b R L B X N Z N M [ L \ R o ~ ~ ~ g X N Q U N D R @ I Y > T ; L U S S H U F D < X c O a P W P _ O d X @ U G A S G ? I 5 T R T d M Q S ] ~!R# #~# !q ~ X \ \ ] _ V _ K J I Q S W [ J X b G O D ? N L S d Q O J R H > \ S d! !~" !~!  i S U S C H ] @ K L C G Q G [ Q N T N ] P K S M J Z M P M F O Q R L T Z G N N V T R F P A [ Z S H _ ~!~$ % #~!~ ~ W Q H U S G X b _ Y Q A O Z D U X T L N R X < H R J S @ Q c g : ] ~!~#{$~#~!~ ~ Z W O W L A N O W Q [ F ] U V @ B [ N ] Y C D Y ` [ L L P I ? J f K H M S H N H N L K U B S P R W ~!~# $ # !~ w L R \ E Q K : ] J Q N U E Q W V F Y P 8 N H @ N S X Q @ W M F X U ~" % &9% "  ~ v J S R W [ 4 O B W W A H C Y _ D A J ? G T X d ] U W D T N T B N T J ? \ S N D V P G E I [ N e F ] ~!\" !b ~ v Q V N K J [ P L ? I J P H I Z R W I N > \ X T g E T J W C J Q F ; ~!~#~$~#v!~ ~ _ U N _ Z a U L G Q C R ? X Z @ Y K L V e x ~!  ~ n L F M X V J Z V N I b R H D B K G ? j ? N R A R c z ~ ~ W _ ] O R : U N N V T B ` E U Y _ E I _ [ A J W \ H Z ^ V J S [ < J L y ~!~" !~!  r ^ I [ J J > I I V Q ] A U I R L Z S R \ v! " "~" !  | Q H _ N V M G B I G S f R R D V S I \ U V N J G P O A N J L G [ V Q W J N I U _ N B O R G F K ^ P ] N R X c g m P W E Q R \ ] v ~ ~ ~ u H L E Z G W Q [ M > G F K > ` T G R Q E m ~" $~& $~"' ~ e J F F Z G X _ P K O O 9 S [ J I O S A _ G ? P ^ Q G P ] ` N ? A e J K B Z J J U \ 6 a V R J E U > S J J F [ K F O U L I N K c \ \ _ V T ? l Q N U S ` a b Q R N @ T M H K L ` ]! "~& ( & "~!  h O R W E A ^ W E D S M f S O X U A M c > T N I J R [ K ; B R ` Z Z Y F U @ Q D ^ D I A c V O M e H J J E D V L Y M Q J J J N N ] Y E ` X e N Q T K @ V I G Y F E V Q M H G N Z c ~""$~& $~") ~ L J Z 8 I G O R N D E W E @ @ @ P A R c Q \ b F Q O T e S U Y N J Z N H J J Y N 8 Y X X Q F A S Z U _ P F ? I O I 7 W Y R [ M J Q Z F S P M T D V d O T L R V F N G J D O P e L ` n! " "~" !  ~ Q U O ? M E M > W H P = V D [ D H = c T X K p ` V E T V O Z T 6 ^ f T A G O V _ J X R E h J S P J < C M X M ? [ G c 4 \ C T B V T Y J L M O [ R T V J W Y S B E J W D X S M N < d i { ~ ~ ~ ~ ^ L \ O J W L T T = H @ A . O N R U Y A c I N J H F f U O ] ^ V C J P K L B L N J X V G \ a M J ? Z L K T N N B W Z W D U B C P i X Q > S A U M Z S K R R N @ G A D V C c A U T ` E Z S S n ^ R [ N a d M T [ E R V V [ U N U T J M [ J M C D I W O V M [ M [ U W B G U X R J V T T [ G H ? X J L N Y L L Q N ` T D Z O R L O T S Q a Z I B T 3 U S J G M S A d C J [ G T G T _ N \ Q R ` I V J H F b 5 4 T P Y H B O U O L G [ S S C S R [ D [ C R I S W F Q P N R K R K D R [ N d ] Z M = ^ Y , F J E M A V R Q B N P U R e K C Z O @ G P G E O Z F / P f I R U G R J J ] O B X E K F S \ C V I ? Y 8 M Y I J V U K P Y ^ @ X J J B D @ Y B M P Q U S _ T P P ` U V E V _ M \ O I E T O V U H Q ^ I ; Y J R O I f K S [ W Y U b J 6 K H H R A ? e R C E E W f N O = E M b Q H V L S G N R O U V M U = W Y M E J Q 7 N [ [ P F > K R D F D U I ^ R O ` X L Y I J P H M F W N L U O G H W K W H P G H L F H K A U \ H L U = [ O ` L W J R R \ W B X Q _ G W L W X _ A J L P ^ P R J K ? U Q \ K Z L N T H M S > F J \ J P W V \ V O P I L D Q P ; L M T F A I c W U L ; F L F 5 U > V W L P P J C 4 M D V R W R N c U L O E R L D N N S Y ^ H G J X V V D < K > X G W V L b = V D N N M I R [ a P Z T Q G g D ; K I J O a b [ = P = Q V a R W _ Q R ] I P P L T X C @ _ F V W P Q O H ] ] M K P O I L R L E R a K K T E I W U E G S \ K D F I W R S N W Q E D H K J N Q W O Q A N I S X I J N I B R E ` c c L C H > S S B S K E I D Q = B < L M Y Q Z J C T P S Q N F P P L N Y T Q b @ I T P X I F ] J M C P W < R P T M 8 N ? V H X 8 Y 3 b R R B P ? O J P O K M P I M S J N M R O B c @ V W K 4 I U P T N J J < H N N N F Q R _ O J A Q T F U I E I Q W C @ K C a Z ] W X f E F N H Q S I G E n M ] a F O J N V B [ 2 R a ; D E C @ K N S G L M F P @ R W _ P E X E H 7 J I S F ? J X L P H K L e M Q K Z A J C T ^ ] J L E Z ] H N 3 G F \ O ` N T 8 [ R K M C V c 9 F U A W N A N K X C M Q G U E F U \ S Q Q I X V R E N ` P O Y M [ ; O V J D k F L Z N D U R ; N I T R G [ P ? L I I D M P W N Q \ a ^ ^ W O X O ; G L U Z W D P O P M @ \ = E Z ^ L @ H U ? K T N I E ] Z ? F d Q E S S N Z T c I S B H N N W < E Q V \ ^ A Z R V G g H K E E T V Q M S ; R E \ < M > N ; Q N L H E Z R U P Q V N V T F H c @ 9 D > a X ] K D F Z M ` J G . A B L T H C D b V L U E N ^ U I Z K E Z @ F O U P S R _ e Y T > L F L V T C I 9 F S M H U N K U ? J N = V H I S A Q P Y D Y O O A Y _ I ^ V E H U J M f T V o H > ? L K R S \ 9 V V W F K K S O L k T J T Q X O Q Q U M L Z T J T R S L Q T I N L G P a N [ d C L K T M K A R ] a M O a 4 Q O ^ M X I N _ L T 9 U Q I T T F U H P W H Y H K L Y W < I Q k > c O i A Q R Q i ` F Q H Q M G N \ F f W W V Z R N P M M R T P C Q V E ] Q C @ D W E > F O F b [ H ` P a I Q N M 4 K N X M K K A V L e N V Z T H D H T J E G R J b K P N E h G T Q T Q h P O F J \ N H D Z X Q S R X 8 N I D C C d > Z E F Y S D W X K L \ \ 9 N > Y M S G H S Q R V R \ U K e X P A E A D Z O W C S r Z V I O P O X Y D H Y C Y H D J 6 L O F V J M Q K P M K H b T < I S O P Q Z W I A > < I N B Q F T M J S \ L D K Y E a H S V R P P G S J G S X Y M @ B O B B L Q N M J N K Z \ O L F K P J T Q Q T I L W : d J [ U J K Y X S M Z M J N Y T _ I A E T e E O W ; R G L : e @ K P I M @ E Q T X P W P T = o L W J T Y O O ^ L G R P \ ` < Z R M U P e D C H Z ? C ` L S P G F ] T T N L Y U W G K T K \ P E = ` ^ A D E J D P T = U ] N H X N W X [ X T H I L F C P a F F P S X H G S O = M I Q L C M g [ J U ; C O L N L O M P U Q N U H \ L S I Y X [ E H H A Q > M Z R M R N X N V R T U ] ` U P K O R S C S N H E B T I Z Y L K M E Z D C M @ O T H ] U U P H I Q A N Q V M J P N S @ : N C T O H H O V O N Y V ~ ~ } j V E F G _ U = ` R C L W Q O P E I J [ Q A G Y O L Z ? W R E I d Q U N k Q N = B _ Y E P : P X L \ B Q Q L _ M @ S V = k \ Q A R M = g V S H = X V R J f ? G N H B V I K ] V ^ F Q b ~! " # " !, } ^ H K S N R K H S : a Z J E K V Z ? I C N \ \ M K S U < J K C A \ V ] I I S Z X Q S U [ M [ [ U T T W M J F T J P T Q V W S I D [ V P R [ K H [ c ` N ? R U O = Q T O P \ F N ^ c! #~(R+&(c#~!  p ^ U ? W G R R Q Z U ] O = T ^ ^ S N Y J Y O H H R P L < J ] I T Q a G = K W @ S Z W ^ Y h X H N W < L N X J ] L _ J U Y U Z S 9 H S ` P H T H K Q R C H O C U > F N A R O Z c ~"H(~3~:T4>(c": ~ m C \ X K G E L K S \ A X A E R R = B V H I L P b K Z K W V R L V T = I W _ H _ a | ~ v Y N W A ^ L ] O N L C T N N K A 8 X a _ Q Z _ Z B Z K I U T U E R Y K ^ M ; @ ; O ^ L ~# + ; D :w+_"~ ~ R d N E W ? J G O J < > A J E K U T C P 7 Y 8 S ^ H I K @ S O W : ? V Z R A V M ~! !J!  ~ u p J S _ K C L T K : U C X M K ` P \ T ` @ d < F ] O F V H V @ Q O K C [ N G R J \ ~":(#4 :~3~(W", } [ H N P O J A O P L Q V R K g A V C V P K [ U L I M M L T J A K _ Y Q T P \ b ~!)"^# "H!* | \ R I < 9 N ? O K Z W Q Q I G X M Q P _ N ] J S \ U Y e g J ] ? Q R Z 9 R R M S D `! #~(I+ (~#o!  m \ J V Q P O R P I X X W [ K J T N 9 L [ L L > ` V F N E q L H Q I M I E L H F {!~# $ # !j ~ ^ E G D Q = T C R \ S [ I V @ O F F Z Y P R l ^ G M Q U < K S C 6 M L V H I L N M L z! "X"~" !  ~ d F J d K L 9 M S Q K P B U B S D > M Y W N c Q P O @ @ F ^ ` _ W ? X ? C O S U s! " # "'!  ~ Q < T _ I [ = K N d O S L V ] O = W D E s t ~ z j Y ^ E H Z H L E P K P S Z 7 I U X Z e | ~ } e a T U [ I T J S B [ ? F J X O R N X W Z E N E R U < W F _ a N T E Y @ O I W U I U X ~! !k!4 ~ h e I \ N @ J N N G M I : ` X D P H e > O x ~!  ~ l ^ A K F E ; B K Q Q O Z K S X Q S K M O F L T H H 6 G E F H E L V < L T F S W P ? ] O F H Z R B L A I Z S G M e W A J = N L Z Q U ] p ~ o ^ Q Z J Q S J O D M X ? E F I O L H N U R O ~! ! !  ~ ] J \ Z ^ V M X B U ? C T N W _ P [ G Y U Q \ T 0 @ G S F O J F > G F I [ < ] O P S F N T D C O E D Z H J > L U ] G H G 9 d D I H Q \ ^ S I A O S > O Y K X O D O B Q X M E F B Q U R q ~!  ~ ~ M Y K L > b Z G : U I K J ? ] V [ H U J R O W A [ I A I D R D C U Q T F V A \ A V H H A M \ U \ X b S S N H R a W C K M Q R N P _ L K O \ R U L R S ` L A e ] N M T B O ` a P ` P R P W f ~ } ` Q Y O V N \ U Z S H A F Y F U V I ` = G T B h O F U > T > P > Y X @ P X J K U @ O R = H Z J L F J L D I R H T W N U O S R R D C N T ` P M N @ L U G @ V U R @ F Q I W ? O ] K U X Q V U V V f ] O G ? B F P > O V D J C J ] K c S N V V W J [ N P X T A P E C N X I R A T S @ P ] \ F M R \ [ H J U Z O X K A Q f ^ Q R Q M G R U Y R R R F A J ? [ ^ c b U D K J g Z J F [ O A R X H N H G O T T R F < B ] P J _ V N L A O R Y P L K Q J S A R @ F L ^ ? a O Q V I @ ^ L _ Q ? L N V S F T S ] Q G D P V N a B _ R H U P O ; d M P W = M @ A G K R L S U ] E X _ T V R I Z L S a Q ? Y Y T ^ V M I C Z G Q F N Q D C N 4 [ C O F N O T G T D < ? W N I M I B R ^ S @ [ W K P T e @ M H _ L M O H G L D L \ X N W Q Z [ M O \ [ ^ @ T ] U F G N F R N G S E Q K W K C R P E S G T 8 E Y L K ^ N D S L V R M A K ^ I W \ S Q S T > X T C T L ^ V V K P 4 ; M T R ) S B W L V L R ; E N S H C B @ G P P B I M X R L O P X H F D E U \ P X O O A O X G ] [ J h L h ] D R ] I A : a A M Y O W a N 8 M _ P G O ] B B _ N P M c N ] J T S \ P V W F U _ M S C L Y Q T V J H F < A D Q C G F M W J B S N V Y   ? O E H T c ] D W S \ B ^ _ D S K X Y O B R M Z U Q O M R I U K Q O P V R F N H ^ U E C @ ] V P T K Q F \ L M T X S D F O R D T S Y H U S H F N E R N @ @ ] Q ] b @ N G M P E I V @ I K S E S L [ N F X I 5 D M V X D a @ T D V W ^ X ^ N P P : N Z Z W K e E Q N G O H \ [ G 4 c X [ U P T H N M H T T R C Q R Q = @ M K [ K P d S P H N S F U ^ T Y Q Q @ J Y Q X H T : P Z I P U X I Y ] Y J Z B N P W X F C C I R A O Y N A A P H : I X W K J ^ S X \ F T [ D O P _ O P M F G W d ^ K I C H W I G ; S K _ ^ F d V S F ` T 7 a U W U V \ A U f M [ Q ^ I N [ J K ; B L @ C X M P H I E Y Z U T > W G L O K T T O Q P Q X O = Q Y F L N \ T K X S D R N Z P L J O E Z L [ M U D Q < : ` I V F I W B H T D R Q O Q P Y K ` P Q L \ Z R F 9 < I L N ^ Y O K _ H @ S . > j H [ Q F S = F c H G R [ N O K \ N X T M _ Y 9 X V E T \ H W G I Z Z [ O S L Z j A v W ` I 6 A \ ] @ D W D ] S D N L a @ G O ] = > Q T R M T S ? K O : B O J P f C H P U A V M d ? O W Q V V G I S N \ P S I Z J V J E Q N \ ^ M R U R H C A Q Z L ] A B ^ S N M N H = X I X J F J ? D N \ P 9 X O @ 8 G U Y X E \ J N P \ [ E J K H U S I Q K J ` O V R B Z S V > ` K ] B T e f U T T U L M C [ V T O _ G T ? [ > P R J K G J a G S K L d Q S K A M L A M H I N C S X [ I N I T R I I ` ` @ L M a D ] N < C H E P J V ] ^ O V O @ \ I H G M K Y Y @ J H g C O Z N D R B R Z J O Z K > S P S < S A R L F B W W B F ^ R < N J L O D Q T 8 R @ T D X @ S D K X I G G T O 2 C A P D K ? ] J O P B L T : R ] U ] S Q @ d [ X S g O D J T M Q K P K P Q D T D P Z W O C [ C P C R L W E J V R R X W [ J : = ` R Q A N D Q ^ ` ] O X ; Y K F P [ U G N R H W C X ^ T B S < R W R S Q @ V U i K S V L D L : O Q _ 6 G U @ B G H F _ H k I Z G O ^ [ G K L O P T J B \ < W Q D > L E B Q D L C X ] T S > F H I C H P _ D - @ O B J D B e M N T Z L Q H I B H V a b J I G Y W R ] X P M K H M D S H K M ^ Y T T K K G S _ [ M @ J N I R B = V E M G W C R K D Q < K M Q P Z J X Q K G W T P = M P W X O V Q Q O O U @ W Z X ] \ X ] F Q T K G D @ P R O H R \ P ] _ T D U A L S _ Q w L Y L B I C R H D N L Y B I A V N Y @ O I A V M S J T Q b ? L b D N ^ C a ` X E O H Y d Y Y ] Q D G b P K ` P K E Y O = Q A X K G Y J P X J E K W W U R V N H S N Y ] G W F R R E N P Y G W ` T b C M U O 5 J [ G K C G B Z U K F F U W C N 9 E P C @ I U G W H 6 V > 6 Q M F 9 C U L U \ M @ I Z C a l J R P U H Q N @ K f S L M O T C R W N K W V N g L Q M Q P O S Z I @ Q V L H Z P e F N \ B Z R @ O G > U [ B ] V F ^ : O e L < P \ V D F I E @ F @ Z N N H S Z L O Q H G E E N e R [ T N D [ N R N K [ T Y M L N e a O Q E C A Y P G J X E ^ O H = V B O S F Q K C P E N R ] V M @ b H S W ` @ Y V V Z Q J Q J N b K g Y J S M H @ M I T W T T P M K ^ H G D a P R L H N ; R C C R ^ Q L T R P R O X N