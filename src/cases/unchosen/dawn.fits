SIMPLE  =                    T                                                  BITPIX  =                   16                                                  NAXIS   =                    2                                                  NAXIS1  =                  100                                                  NAXIS2  =                   80                                                  EXPTIME =                   60                                                  DATE-OBS= '2027-01-06T21:02:10'                                                 END                                                                                                                                                                                                                                                                                                                                                                                                                                                                                                                                                                                                                                                                                                                                                                                                                                                                                                                                                                                                                                                                                                                                                                                                                                                                                                                                                                                                                                                                                                                                                                                                                                                                                                                                                                                                                                                                                                                                                                                                                                                                                                                                                                                                                                                                                                                                                                                                              < O I J V H G W N L A N U [ M @ U P T H Q R M C K X F Q E N P U S V N F M G L U V G J W Q J O O ] < P R K I R R W F R k I ; U U L E [ T L R W O P X R T V ? I O N S L H Y O G V J R V U N @ S Q X L a C F U I G Y R N W N N W T J S Q H G H V = Q G Z O R R A K S T Q ] Q U O J I [ [ J B N F R @ N R F P Z R I D N Q Q R M E C O B J T J [ G U L L O \ S I Y M N S L K T S M D P M N X W R S ^ F b R H ] W O Q L J O O P Q W > U L T @ O G O X M Y B > U V Q M K O C Y W N T O O F N B I M J U M N E U [ V T [ K M T J G I N J I W D K C P P Q H O O G R E 9 B J N X F K Q E [ L F I H K J S I @ V f K Z G P Q R V K K Q C X K Q M O S R ] A X K Z U M J T S W V Y T N L J U @ K \ N W X I L X U G F J K V _ ; H R W ] B A T I L @ D T T O M O K N R Q Y D B F M T U < N Q T L [ M U O H L F H G \ M C @ h J K = J S J _ X R R O N G K O c D [ V ^ P A Y P G N H L S Y H H N [ N W Y 9 T Q B C O E Q K K U C P Z L ? E W I V \ Y S S Q R H L Q F O Q Q T K R D L Q B ^ A ` O X N I F J U K U P M > > K O K I A F V R G K W V R @ T Y R Q O X M C S N K = N Q S K @ Z L X Y Y T M Q O ] a ] M R E O ` A P Q E J T U H G S B X T C X ` O U J M G I N K P L N Z M Z L N O Q U Y I Q M F P R J \ O J R G R [ N M D > Q J S B H G M U U M P R S U W Q P W X ] Q K U T A L I M J M W F L C Y L O N _ Q = K I M X P H M L Z T S L Q K Q S ^ M H E O R K V N T D N K [ P S C M Q R K P S G ] V G M D K D O R > I d E R T T U E E P C ] J [ K P J Y G I S ] U T L 4 M N N M J H O R b D P T [ N Z K G R S U V A E ] ? L T P ] K J D N L N S D G L K L U W K R Z N B T I N D Q Z F Q I T \ Y Q O P E U [ b U Z V S J H g V M B S K b V W Z O ] K X X O P c K N F K [ : E ^ L ] J B \ B P I M O S D L c N H a I X R D = T S K ^ C J P X L M ? O E C A S R S \ R C K T J > U U V B P H I U ? W Q L L E Z I S G L R V I K P W R G U L N G F V D U c P T G K K I M B ] S M Z G D T \ J V G E L Q ^ ` U R \ = N R V A N M I O M F J X T L R T B P M K Q @ H L V S K W V E R S M U T E Q W M S X S R e S M U U @ J [ > O C M U S X O P O J G ^ V I T @ N L I C U S X D \ Z P U T D K X T G J U F R O I K F E @ ` F P M I [ R < K R X : H Z I B R Q H L Y T P N O I M G R F P W M L Q Z V P S M M J F V N P O G G V O J F W I R G H M U N C W ^ P I O J O R S W @ Q ` O T [ X M K T _ X ^ Y L O G Q H Z S M I B G P K P Q J T I J T X H Z c b d ^ V O I Q U V V N W F B K Z R \ J G N @ I ? R L d L L S P Q \ L S L N T G P _ V G S N L O B F I M < O O P _ j ~!  ~ n d I ? N Q L Q G M N S J D E L W F I G J I L I _ \ Q M S Q U H S : R Z L Z ~! !9!  ~ ] V T G U W M S M S E I M C C N J A Y N M N I N G M K C I F R Y J F V R [ O > F T K K U V B H O M G J I q! # $=#;!F ~ T W L S O [ D Z C W L P C I G N Z H T ^ N @ M T I R O Z b Y Y J U I O v!~% ( &s"~ ~ S L \ P Q H C E V V L P [ S @ K \ C ^ R V P Q S K N C g @ X M D K G P W \ L H M Q L R W J P O W N O Q ~#~+~2>-v% !  ` @ M K ] K G I V K L O G \ S R Q P K J I J Y G R V Q Q D P [ ^ T U \ ~$g0 ; 5F(~!~ i F J C U @ U C B Z Q N H I W J X O G Y O K ? V L Q Q a V N \ O T D K Q S A W R G W T R S U N M E M c!L' 6~Dn:k)K!~ ~ O L U O [ F [ M J N V M _ S Z L L M W T V O H W I F E U L I L F C j!"' 9IK BK,R"Y m D R P = O [ R M X S L O O M Z Q Q J U P L M N V T R O [ S F F T L T D V R V J P L H I I [ N ` Y Q \!5&Z5$A~8~(k!~ e F Q V O ; F ` G P E V [ R R R S N L ^ Y M L I B F U U M W \ H H O H! %42k?{8k)N"  o K X H T Y T U U W V V I J T Q O M G Q R G _ \ ~ ~ ~ { [ V F = @ N J O Y ? L P L R E _ J Q R I M R [ ~"~)?.~*c$ !  \ W < G S Z U X L P R U L R S R Y H < R L @ A Q P W Y N B C J W E T K }" &_*~(~#[!  a I R X = Q O U \ I @ M E T ] @ R Y Q Z O T m ~"M$}$V"  ~ O J R f Q J G H U S J Z P N R S T > K D T P T ~"+# "p!  b ? _ Q Y P V W U Q G D R P J V O H H Q J H \ Z T L K V V P M G E E R U a ~!a" !~ ~ p R N [ c L M G G L J E Z L E ; Y L K X B I V ~">(~1 /V&~!~ s O X L T J R N \ R I C B L Y M T D a X S ` X f ~ ~ ~ X N D \ P K I S J N L X O C T T g K Q Q C V T C T Q S Q T Q L G B Q U O Q S d T d j p I M F N K > Q L V F U T J V D Y N E L V Y P A ~$ /~>~<~,A"~ ~ Q ` : N R R R V @ N Y M W P F M @ [ M ^ K Q U S ] F G C O @ H I O T Q S @ ] K M F E H K N G V F D W B _ M \ M [ @ ^ I G Q ^ U N O P S C I A J U T S R a D Q D Z R W X M Q N ? J P _ S L ~#0-~; 8~*~"v ~ ^ D R Y N X J L L D M ? J N M V U J G Y G N \ N N O T Z P [ U g L Z I Q O D U O I W O P U P O K R N K g H Y N N R R X G L W M L W > X O H X I M J Z O Z _ J ^ F J S S Y Y P R S L R S = ~!~%c*~* $7!" f I W [ X \ O O X P d Z N [ f W Z R E V T F Z O ^ M R S D U V M H ] M M M U A U X L J K = K R C U M T Z H S L F J Y O N I A C \ _ N U O K F V C U ^ O X M Q W S W N J S J O S J G N K N W \ ~!b"Z" !  u T J S X X R V V N O N X F P I M a T G K S B S T D D N C ? H R R J S D H L L N T N Q V Q P O U R \ E N ] [ K M I V Z S H L P C M O S V G T R U L X ; Z W R O L E E S H P O P P O E T M L S K N h v ~ ` Z H O U L Q \ L k L J C P I [ G D O K ] D S _ L M C P B L E O L T R K H O O G _ [ K K P M Y Q S R R V M U Q T B R P ^ @ Z K Y V [ \ M E O Q W J Q > Y N K E H W Q ? K J O \ @ J T P ^ \ O F M R F B O O Z N _ I O E P K R X P E P U T U L H D T N L P T > X K M ^ \ d I I @ N N M V R Q F M H G N _ E P M Z N L H K ^ Q O U M R L S L M H F O Q R M R W I O M S N O D Q H U L Q H ` a Y U S ] C @ O Q R Q J R Q R R M W F J M B R R A X S O V W @ L I M F W U C V D R K L Q T N H O L T T H P R C U W Y W J ? O E Q : K P J V J G J V U K > 9 = I M Y M E V c K J T Y ; K P U N J \ K B G G U U M I O M V P ^ I P R K O Y Q Z ` = S T M U : U Q K J F J W d M \ M H Q P R I A Q F F O P ^ K J M [ > E O _ [ \ P U O P H W G J P / W P N W V J M [ [ S ` X L T P T F Q E K O < X V V N U S A W U T M B O U O T G G A [ L M Z T O O K M I X Q L J M N ] O R V P C [ D Q J P U R I G \ Q E [ G E K V T L R F Z Q ~! ! !  ~ c P J S L G ` N W I K V V P Q X \ E T Q B J N T G Z N I T Q J a S T L G I M L S @ T R Z N M O L U P P S C O H U J A O K L Q [ O T C T L T O X M N F C L O Q \ K N \ f C P N H ? S Y O O ` G ~!~$~&#$X!~ l O D L N S V G U O T Y Q K U Y < U J C G U R I P R L X O Q _ @ P D L [ P B Y H W T X T P C R Q T J P J N I O O @ J W D F M N T R Q R I \ ] O ] I H ] N U Q G M I R P I Q ? O I I T C N M S! $~-~3~-~$_!  ^ U K G W S L a S j _ U L T N L O J W Y G M M K U S J A M L S R N a c C a O C G L Z P S U H P @ U S T X P _ P P P C R I I @ N K E K G ? L I O L C G L ] O H K W K V S P R K K Z I N N Y b!!&<4 <~3~&D!0 f P K V Y D T y! !W!  ~ S I M D I J > D ? L B N L V Z E 9 H S R Q R S I M D Q Q H P M I P ] I S V I U R M ^ D I N D F P I N U L e J D J B M J R U K X F A Z ^ X L ` L V K L X I S L O O ^! $^-x4 -d$[!  Z M A U Z J ~!~$~&~$~!~ p S S ] ` M E N N T H L L Y S M Q Q [ F W K [ K I ^ L G G I U Y N X W U S U K N Y N R B e H S R W W O G U Q R b G k D T M S S \ Z M F R E C J J L T N Z X I O M H ~!~$~&[$~!~ ~ L V N N Y G! $`-I4?-~$~!  U \ O S G R L X T X N Q W U ? M P I ? R N M X Z F G P a M _ O [ V O P _ I A R Q Z M b J H Y L b I ` L [ F P O U C L T V Z N Q P S P K Z K F O ^ ; L G @ O O M O D {! ! !  u N V H E S O P!<&`4 =~3~&T!7 j @ < S O L L Q E M P K W K a > ] T N ] J ? G R K I R S N M ` T D U B J W O O U K T L < T P T E S R B R F [ Q a X X L ^ M N S I Y R Q Q U U L X F Y [ T F E < P E M j k _ S L K S U _ K Y! $~-s4 -~$~!  S O A > J R K L S S R V A V ` ` 7 ] U A O L K W I I T U N G F Q Q V U C W S O U K H I O E R U M S R Q I W S Z D Q U U H Q R W Q I L Y N F G O \ Z M Z T \ P G M K T N P P ? J L W P R T O ~!~$~&'$1!~ q H a ] \ V N P N P M I Z ` M [ L F I D Z P K O d L M N O S M S U R R D M X [ Q f W D L L > P J V L I L O G M N I M M [ J V V a L Q D I H N M J D > L O F E F U U V P H L M ] ^ Q ^ G W N T U ~! !<!  ~ ] E X S J V K Z Y [ P P O V Q E U Z M O I I K H D J O C ` S K F U F G R P C b R P V N P D O P J M U S S V W P T X O N E P G Q L K O [ H a R N J V P P O V R H H U E U I C N M G H Q G B P U ^ ^ Y K W [ N O T L P D ^ S O b ^ U M V d V G P Q [ C J Y R P T ? X K Z B E T L P @ P T V W G N T I B K K G X V C N K R S > L e P M T A Q E O V L M K ^ K U ^ L J ] L L N X E > ? M ^ N U L G X K P T X M K K W D I O : X K G W O ; [ J T F Z E e N Q Q X N S V E L C G K P I X D ^ g O K P T C O P I N B T < R _ F g H E H X R U G ^ F L V T K N H V W N N P D L U J E L M E K N @ M L H N S M M M R ] B 9 C O V C E R L ` Q W F Y L V I W X @ M E N O K I X I P P Y P L P N L L M R J \ O N D ? J P Q L E G a K I U L S X L J G L E O G D O S O ` W N H 9 _ A R J Q U L G Z O S M H H d J Z U V O S Q T B M J R V P E S E H ` P H V N R \ Q F U a K L A P T N W O S O [ L I S X R P N R W M G R K Q O Z P M K P F Q O S P S O T O W O U T S H R N _ S G L P Q X R @ M S O S K R C W W U N E D @ M D S M V ^ R Y I O X J I P M = L V T W Q H A N O T @ a ^ C Q K N S U S E W B O V Q K I D O V L J K N J P T F N P R U R J O \ 5 @ O S I P O G Q G ^ V K Q > ] P Q Y I N N _ K C Q R Z x ~ ~ x L R P Z G L N D N I R K P ? H M U N W S O U M N F W [ Z Q S J P H P 9 V L F F B M L W J Q N F G U H M J I R X R ^ = V Q X N Q T ? K I R L J Q Y J N Q Q S C T W P M Q P L R F M V R I H K S \ ~" #/"~!W ~ G _ A ? Q I P M P H H Y I S N Z X S D H M @ X R R T M M Z G > O S O S R R L Q [ > @ V P D J I F L ? N Y C H U S N [ ? H N P ^ B @ J S G C O W I _ U Y S S L K N [ K L J = J E M J M J 5 X y!~&1+@)v$ !  \ X < \ < J G U L I U [ S Y W S Q J D F J O O L J M I Z P L K J L S H Q K E L B G Q E B N R P A ` P [ ^ c G S B S R X S Y ` S Y ? J D M O D S Q J P N M Q < C L D B V I H V K U O U M I F ~# *$2 0 &l!~ b L N Y F I \ J J N S R [ U D L W I T P O P T L N O F D J V [ [ R L N R [ K N L C X M Y ^ J O \ U C e X N J N N K < L H P C > Z M D H ^ T d J V \ R P S F J e Q S O V H T G L G Y F J F T ~"Y( / ,~%D!( q S ] _ M M N V _ A C R A P C P _ O S W W > S > H D H S Q Q R H Q [ R O M T E Q ` ~!  ~ x d P M W V \ U X V [ L U E H H O M S J G N F J \ [ Q Q I W R W K R I G W W N T S W L ^ T L X O M e! #!%~% "  ~ ] J D d W P U ` T W T I U ` W c S B Q D P : R N N J Y H X R H O H W Z I O U Z j! "~$~$ !~ ~ I S > N C N J T P S [ Y S U Q 9 N W P ^ F L Q U D G K J M S H L L W J = M [ I ] L M K G L @ H O | ~!Z!  ~ ^ V J E G H ] P H X K J B J P N G R G T 8 O D O @ K Q N P M J T U H Y [ O C V R ~"4) 0<-~%~!K O O P J P W S J _ H R H Q G B E J T P T D V A J G M K I T O D E N I G C L O Q V C I Z L V \ ? E M \ b e T S N B P Q I P ] Y M C V D T I [ T Y R L N O G U I E R T O I ? \ P L L X ^ Q R Y ~$ / ;#7~)q"2 m H N V W P O S O Y R P O F N Y I H I I Q _ L F V K P T N N P H Y P I Z Z L J X D D U I J U D I J Q K D @ ^ L F Q P Q W R Q K L O O N I L S X J U U K U D Q J 9 B Q ] R C N ; K K T A Q U ~# , 6 3 'h!~ i N K a P M N a R R @ X S N N Q L L P K J U S D M E W E ; S L L U C _ L P R M R L S H S Q Z I Z T \ P O X K O K J \ M B P J L > V K B [ G R S S E A R I P Y H ^ R O G L F W Q G H U J N I ]!u$~(}'!#  ~ X K R W Q M [ T _ J L H P T _ J T E A J Y L _ ~ ~ ~ ` R K H \ H X N L R P U S K ` S T T R Z J F R M M Y T W N S J U B O S N R > S K E F = S K J \ U Q Q [ P H \ S V I N Z W R R V Q K R R [ y! !~!v ~ e Z T O H Q N \ M Q L ^ A ] Q @ E I W H d X ^! " # "4!  f I ] K L S H D P S T R F T T N J F J I H V G T R I P K H Q L I B G L T M L Q F ` M O G ] S ^ O [ G N H Z P I O ` J I ^ I [ U L U S P N X k O \ \ S V O W [ S L L V K O T Q W Z H _ U [ M T ~"U'~+~(v# !  P X G E S Z O L M L L \ I J P N Q S K N R F E C V U X Q N L N ? K X ` I J Q I G N W K O R J Z T G Y L U H S K E Y C a > ? K D K J G R H Y O A P X K N O E _ G A N D K Y Q X ] U I ; Z O ^! $>.~640~& !  n K I U L L N Z K M W Q N a B X C U R O L L K I W H > K @ P Q S I J R G L W W V Q H R J e I ? G D V P P U M L L R J R F Q C 5 J F \ G M D I J H O N V X ? \ P U < \ P O V D P S ` M N Q b! $V-H5D/~%~!  a B I L P J G U T O T L R ^ N D ^ O S N X R I H C O K : Z U d ] X N : N F T L V Q V F X N \ N B H K L E = P E M D E G C Z T J ` V N H M N T L O L W D M V X O B _ \ M M T [ L H D P S T ` }" & )~' "~ ~ \ S D R P N V M I S O Z O U Y B U K P G \ F b T D \ U R ` > V Q J E L W M M C O H S @ < W Y < C P H L H F L J Y P [ P Q F I E ] X L U I P V I K P _ M V X V S F D V W P G P Y I H J H O I ^ ~!H" !~ ~ Z C E Z Z S R H E L W < P R V Y C W G Y @ B J S V B R Q J K _ D D L I I Q U P Q T S N F G C G O N A M V O S V N Y S S R H T M S _ V K E C Q \ Y W U U P R D K S = D F P Q R \ L B L Z R L R B S f w v _ _ D S D M J P W R H Q L M [ ] R T J E K O H I T S P M L F = j R S I J K ? A J M G Q U N N T J H B M M S G M < V H S Q K K ] K X Y V R K S P S V B P G ] U O J K M \ E N K M V @ B H O f S N C N U F P T F @ N S S N K P P K W K V L T \ @ ; B S 7 C F M I < W Q J O ] M U ^ U G S V [ U N V U [ L X B T D R S H H B V W P L P P E X X P E I ` J D N N O S I O C W S V H Z ; X J E \ V ^ U N Y P T M V ` G \ U [ T S L K ^ A L G F @ P : H Q ` X U H Q O H ^ [ R H U J J [ V R L Q L _ T G @ J L U I M @ [ S S F U O _ S H Q R M S I S J N R U < K < P W T R L T T M O N ^ W R P D P C A Z R X d O K _ U U O Q H R S V X L J K E F N K S G N < G E R I F N K M O L O Y D G S T H X H Q Y M S J Z K G S g O K X Y I K P X I O N W : W J S G O L D \ H U T J R Z P ^ Q Y K O Q @ M K P N H Q I J V \ L O U J Q Q B X U F K S I N R I ? T C J F I B X U > V R K S I X Y H ] G Q C W Q Y G L _ J O \ K O K S O ^ D L V X L T Y C R T [ b Q P U C G W M M R D S G V K I ] R S I L A P Q P U ? L O S L Q J R Z [ \ \ S R H W J N X U V Y Q Q K N O Q F R Z S O C J S L K J K M L Z A L C V M L O K M O F H @ O L D M Q S X O P G Q O L W V O K N ] I L J G M S V T X W R L T N U P D > Q T S O [ E I J H W R ^ S S F Q R M O D R O E ; U S K ` R O C = L I P G W 8 M D T = K T U J N T Y P U R N T V I K Q W Y P < K W F ` Z ^ N J K X Q P J Z \ O ? ` R L W O I T O U I L R Y E C M T U Y A V S K [ M M J R L V N V U [ S M \ V ] T N K E G I V P X R F R Z L L [ W N R S F G X J V K U F C I Z P Y S J S G \ K U [ 6 R ^ T N M Y N [ S Q H M K R Y P W R L N V L R Z U M S M R N M Q D Q M F N U E ] ] N M F _ P K W E H N L N X L L R @ L c I Z Q V S [ J N O Z Q O : ] N U ^ \ I ^ L T D P E G O ? N L _ K D T H Z I K g O J L J L H S Y O W A Q G Z K Q I N [ O R P Y L l F Q @ N L J K \ L K ] N I 9 W I J J X O S H R G P U L \ O E Y O D V J J Q X S U Q V S = O Y P K O A M X S U L P R S D ^ K J Q B T M I O W I V K F B O H L H J X N d R F ? L W M D O F F Y U E I I A F N I V P F O L Q P O X ] L _ H Y V B C T T U Q O H a Q O U O U S W P N C N G P X Q O I E K L i D K Q T b Z U J U P G M I P K ^ J C Q G H Q D B R ] F R G T C G H Q L S I N F U T @ F b O [ O H O O O T L N W P S W Q [ K Y O K M G O [ B I P D S E S Q F P I X > e W V E K _ N K O S K 5 R I L U P Y J I K P S O A 8 M N E S S J O E O O N L T T R N K K S L L E S U L Q P P T T ^ N X = V U K H N L Q R W Y R O T W U T F V L @ W a R T \ J M Z Q O W R P M G I G R L H F K L Y W S M S D J D O S H G O J Q P S K S Q N L R R X O O U K O I U J _ C R R M R J L V F G N L K W K P H P D H = R K O J M Q >}~}~}~}~}~}~}~}~}~}~}~}~}~}~}~}~}~}~}~}~}~}~}~}~}~}~}~}~}~}~}~}~}~}~}~}~}~}~}~}~}~}~}~}~}~}~}~}~}~}~}~}~}~}~}~}~}~}~}~}~}~}~}~}~}~}~}~}~}~}~}~}~}~}~}~}~}~}~}~}~}~}~}~}~}~}~}~}~}~}~}~}~}~}~}~}~}~}~}~}~}~}~}~}~}~}~}~}~}~}~}~}~}~}~}~}~}~}~}~}~}~}~}~}~}~}~}~}~}~}~}~}~}~}~}~}~}~}~}~}~}~}~}~}~}~}~}~}~}~}~}~}~}~}~}~}~}~}~}~}~}~}~}~}~}~}~}~}~}~}~}~}~}~}~}~}~}~}~}~}~}~}~}~}~}~}~}~}~}~}~}~}~}~}~}~}~}~}~}~}~}~}~}~}~}~}~}~}~}~}~}~}~}~}~}~}~}~}~}~}~}~}~}~}~}~}~}~}~}~}~}~}~}~}~}~}~}~}~}~}~}~}~}~}~}~}~}~}~}~}~}~}~}~}~}~}~}~}~}~}~}~}~}~}~}~}~}~}~}~}~}~}~}~}~}~}~}~}~}~}~}~}~}~}~}~}~}~}~}~}~}~}~}~}~}~}~}~}~}~}~}~}~}~}~}~}~}~}~}~}~}~}~}~}~}~}~}~}~}~}~}~}~}~}~}~}~}~}~}~}~}~}~}~}~}~}~}~}~}~}~}~}~}~}~}~}~}~}~}~}~}~}~}~}~}~}~}~}~}~}~}~}~}~}~}~}~}~}~}~}~}~}~}~}~}~}~}~}~}~}~}~}~}~}~}~}~}~}~}~}~}~}~}~}~}~}~}~}~}~}~}~}~}~}~}~}~}~}~}~}~}~}~}~}~}~}~}~}~}~}~}~}~}~}~}~}~}~}~}~}~}~}~}~}~}~}~}~}~}~}~}~}~}~}~}~}~}~}~}~}~}~}~}~}~}~}~}~}~}~}~}~}~}~}~}~}~}~}~}~}~}~}~}~}~}~}~}~}~}~}~}~}~}~}~}~}~}~}~}~}~}~}~}~}~}~}~}~}~}~}~}~}~}~}~}~}~}~}~}~}~}~}~}~}~}~}~}~}~}~}~}~}~}~}~}~}~}~}~}~}~}~}~}~}~}~}~}~}~}~}~}~}~}~}~}~}~}~}~}~}~}~}~}~}~}~}~}~}~}~}~}~}~}~}~}~}~}~}~}~}~}~}~}~}~}~}~}~}~}~}~}~}~}~}~}~}~}~}~}~}~}~}~}~}~}~}~}~}~}~}~}~}~}~}~}~}~}~}~}~}~}~}~}~}~}~}~}~}~}~}~}~}~}~}~}~}~}~}~}~}~}~}~}~}~}~}~}~}~}~}~}~}~}~}~}~}~}~}~}~}~}~}~}~}~}~}~}~}~}~}~}~}~}~}~}~}~}~}~}~}~}~}~}~}~}~}~}~}~}~}~}~}~}~}~}~}~}~}~}~}~}~}~}~}~}~}~}~}~}~}~}~}~}~}~}~}~}~}~}~}~}~}~}~}~}~}~}~}~}~}~}~}~}~}~}~}~}~}~}~}~}~}~}~}~}~}~}~}~}~}~}~}~}~}~}~}~}~}~}~}~}~}~}~}~}~}~}~}~}~}~}~}~}~}~}~}~}~}~}~}~}~}~}~}~}~}~}~}~}~}~}~}~}~}~}~}~}~}~}~}~}~}~}~}~}~}~}~}~}~}~}~