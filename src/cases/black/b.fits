SIMPLE  =                    T                                                  BITPIX  =                   16                                                  NAXIS   =                    2                                                  NAXIS1  =                   96                                                  NAXIS2  =                   72                                                  EXPTIME =                   60                                                  DATE-OBS= '2027-01-06T21:01:05'                                                 END                                                                                                                                                                                                                                                                                                                                                                                                                                                                                                                                                                                                                                                                                                                                                                                                                                                                                                                                                                                                                                                                                                                                                                                                                                                                                                                                                                                                                                                                                                                                                                                                                                                                                                                                                                                                                                                                                                                                                                                                                                                                                                                                                                                                                                                                                                                                                                                                              K H I A C G ^ [ R N ? \ U R G [ C G W X R P F P B T I Q I O O I a L W > B L T R X Q T Z M Q ^ @ J Z G O N X T S @ L ] D ? N L X P N F Q D W O _ T ` F F G M g Z O J Q b L F U O O G H O B P G X \ [ O G ` = @ B ^ Y W H F R U Z Q Z W P I N T T A U _ K G @ d D K R S L J P F U U R D K V f G T a @ N R C Q b E \ [ A _ W P F G Q L N S U A [ \ M S l J S I H M Q b ^ _ Z R H E K K T h K D J _ T R O L U J D E R N Y N M Z Q K K L c C J T Y 8 E G V a K > K N K R G O a F b Z R Q V N J W I F _ J W Y Q K R S e L Q O U G T O M B A E P F K ` D X O C N @ L Z G f T K Y V E b H ? Y d T W O L P q T J ` O J P N L T Z D @ _ _ M Z G S J M D C H \ F R B Y I Y ] ] ] N I Y G S A F Z F M I > D K ? F ; [ [ O S M Q U ^ M D 1 M V [ V f ? I W M \ @ X O R I Q P Z I U _ N ^ S M I O J W W C J T T L G Q ; E K U N a V O C T H Y K F I [ S I K H F a W a G H U > N V X ] Q V B W X O J N M T ` W M F b L a A U Q Q H H S K O D D Q F S I M D S W S N ^ I X D T R K D X O [ R Z L Z Q g T > D P a < C ? K P P < L P T ^ O J T N \ Z D A G \ E > T X 3 S T e M S X = T D N R T E \ V N H X d ? S I X ` E W R P O Z ? @ G ? G X V Y > J S G H S a ^ Q O P M ` ? P M j 9 J I @ F T S ^ H W X X M Y Q P I I O L [ X H J I V S \ U S U A Y E E [ Q F E F X Q ] J R J K E B E K F N N L J J G = U Q ] G : L F L V ^ ` W e < R _ T M Y P H H T M [ L M R Y L U M E E b ] V O N ^ F I W J E Y F Y K K e I ` B ? M R C V @ X \ N K T O U A F G Q X J T R O ; V R J D F T A Y N c A M c U F O V M Y W R O < J J Z E J K ? O K L T R J M _ D S H S X T Q S 8 D M F S U W Q ] H X E E O ? K A 9 J J D ] E G [ J L [ = X K C \ N a F ^ D M T W X > O M f Q Z S L I I \ C H P Y C S H F \ P P O S H T ` c H @ I R F P ] J K J S Y T H N e R ` J E M O N T U P * G I l K ] Q M J U \ H h f V C K H D O R K E ` Z b = H E M M h \ W T W P C K R U G L W k I ^ T K P N J V Q K M R H b ? D A O I I I X F c G W W N [ T Y _ N C X O I F X P J T [ I F J Y S > ^ V M | ~ ~!  ~ ~ e Y U W V J E T R P Q ] C B G _ P N e _ Q > 6 P P > M Q Q R S B M V a ` y s X a V Y R A K K ` ^ T G W 8 Q S W Z V X [ G K R ? P < D J D 5 * L C Q X K H I Y X 3 ] P C N T C N L N ^ ~! !~" !~!G ~ j P P ` U T = U L 7 C U P R P X V I b B N N V K K ] L K a V Q O F l ~! ! !  ~ i P X = Q L X W E K D P F K T B [ G U V G < J P T B Z b a K R S _ K V @ E R A J Y [ R [ Y P H J S ~!B"|$ $~$ "O!Z ~ R 7 \ H X ? J W B Z T F R S S N ^ ] K U P _ L M G S P P S T Y r ~!f"8"x"N!N ~ ~ Y H P V V L U M K F < T M P I Q l F L S c C E L L H N Y P V X B G J S V M V R U \ T M G _ P b! !~$I&y'~&~$ !~ ~ k c g G S U H N M J F K Z V D P [ M F F L Q D V S K J U Q R d ~!~# % & % # !] ~ b _ K O V U [ I H Q L P Z F c _ Y V ] Z P V g T ` 1 R Q Q M C N L E F K Q Q Y S G P X S N G j ~"<% '~)\( $~"8!  a M J ^ a Z I P I > [ Z R G e E C E I ] I = D [ N S ; X T X i! "*% ( * (Y% "  ~ j T P F J F N C I R J Q E D K R \ H M W h c u ~ t ] M T Q N g T N ] K B R O I _ A ? R O Y L g ~" $ &`( &~$ !~!  h M M E B I O L S E V [ U Z X F U G M B [ I U B d B Z G < a y! "~& )~+~)v%~"~!  \ M W K J W V L L ` J F < W U X \ S T ~ ~! ! !  ~ ~ _ [ [ H L D ] U S K I R Z F G D O a P W [ ~!P"~$ % $ "~!& ~ T R I I K d Q B O T L W ^ N D Z = 6 T K U J ? I B A Z P L [ p! "K$~( * ( % " !  s I B R B F : G J ^ W K L Q O U J Z ~! !~"~#~"~!~!  ~ U N I K M F J _ G O ] N S N \ R M I V X g ~!'!~">!~!R ~ o d J G G > \ d ` ] U C X b @ K Y L C J O H X A Q ] U ] K ^ N f ~!n# % &2% #@!{ ~ Z i : H ? S X a F S W < \ T V Y K ` ~!~#~& '~&W#~!~ ~ t O W R \ 7 L P M O K S C W ` M S S W M P u ~ ~! !  ~ V X M J B E K K G R O P I Q ; W O H L T \ D U N ^ @ P A E E G P Q o ~!o"I"~"\!O ~ ~ R T W C R T I C ; f V F N A T D [ g! "~&~*X,w*~&8"~!/ w G [ R Q W Q Y L A R J \ N e R O O W N ^ O a q j c W S H K a O X P R J M R ] P M ? ] Y O a L N U I = N K R X a L W O X I ~ ~! ! !  ~ t Z N = V 4 i A e Q T E D L / F S O O s! #@'O,S/ ,~'P#0!  l ` R L e B A ; M I M Z G F d S L S [ M R M b d O L b R ? K I Q Q A O E \ I \ K A T X T G K G ^ X X R 9 Y V T V U I G ^ T S g r ~ x Q K U Q U R V ? Z L I T U U N \ C L ? e j! "~&r*l,~*~&C"~!  w a U _ G Y N W D K Q \ > L U G : N P C H \ T B ; ] O G S G Q M k J P T K G R ? I R V @ U B J U X C R Q : ] N U D 7 N H B N V O ] T H [ 7 [ K Q \ Y _ X L 9 > T [ D G \ H X \ ~!~#~&N'~& $ !~ ~ ] = 5 F K ? S V L O [ V Y L D O g N N T F O S L ^ J O K L B Z J T D c / L N V T X J J S M P _ J T > G A M g > H P [ _ X O d : K Q N I Z U G Q P N A G U H ] Y C L Q E R X \ F ~! !~# #~# !~!  b K N L ? I D V K ? S d Q F S Z P R Z U Q A O W \ E D 6 J K O L B X S ` N G _ D H P I L W C K L O W T R G Q [ ] T W G U Y H M H M F L K M \ ` I G F W ` R O J B : G S B [ C C J f ~ ~! ! !  ~ ~ f ^ Q K I S D V Y E D H O O T K _ G X N S P X M W Q F Q O B R F T b > S a R E G Q B O O N K [ X T Q T S ; J Z M M Z U R O I S B S X S K Y _ ] I T W L D D K I \ Q J D L H a O 7 M f Y d y e h W Z ? J P [ N U a M Z J M E K _ U ^ N K L K J L U \ e V [ 3 V E \ Q G G _ : E F K S L ^ S I S L T P I R J W I Q P [ E R Q R Q U Q b X I O S A K I S \ G ` S < ] C b J B G G : H 9 N A M g W T L H M T O K h 8 M G H Z W V U o I A ^ M ` Q X V G ^ ] L P M Y Z T J X Q K S _ V @ Z Z G M S R S T N Y L \ B S T Q Y S T F D F ` V ; \ Q ] C G P V I E R U V S J F V [ ] H [ K Q N F M L G n G \ = S O G i [ I M U W Q A Y d T [ S _ M Y J X T ` R \ H K Y L D \ T R : 5 L < < K N L Y @ F U V S Q H Y W _ \ < P G > K N T N O V ] M N I D J V Q Y R [ Q M P U O > Q B = H c > Q K L N R G Q L V Y _ B M ^ U N H G i L R A C J : O B L Q H \ C M O ? H c R L T _ ; ; E ] S N T D J A G D Q X B L U O J X @ L X V N M H B V J V [ J [ Q a R Y U I e Y D L ] X k = D T D Z K N ^ M H A M N U _ U Y M - K D P Q = 9 L R I [ S I > Q \ R S c G S M @ N V T D M T > H Q Q J [ X D J T L U Y W V K M R H V @ N W Q Q b D G V T A O J Q = Y F L X Q S X H B Q ] W K A @ F e T L K P Q d U J ] E e U O V K W J 6 D L G I Q B O M [ I I C J N S R I Q U N 9 Y A W 2 H S K < N [ V \ W I W K M P N J B O = Z > T R I ? : W ^ M I X H 9 Z S H M Q Y ; Q c 7 \ K H Q X G I D M Z G F ^ N M X Q P > A N U M C E T G ? T R > E S V I [ X R S ` @ V U I < E G < U Q P E S H O M Z K N N U W M F Y H T K P U = G K ] B b O C Y B W O N R S Z \ E Z N Q L N W ` T d K F K K O Q K R K R Q U Z J V Y > L Z H G S W ] H F S E N E S f Q I K J a K J d B ; 7 N X L ` J O Z ; J > N H g U Y N ] I J L R N G 9 ] L T ; : V Q U D H W ` R S W Q I W S O J B H > \ G H Q S W \ K D Q B ] X T P N Z E ^ F P N W I H M J I R Z S F U A D ` O _ ^ H T f E G X W P d N d ^ G M K T E S V B c O M P M I F U U O K D L H Q D B F 9 N U E E ] S ` U F I L : F G : Z Y S R L L ^ X W h T Q [ R Z X ` R Y Q G R ^ Q F Q < N R Y W L Z G @ J M G J P ; Y U F E ] W C X T d O F M Q A Q K P C M V U 3 B U M ^ V O R U M ? O ^ L ` O Q U O S a J V = > [ R E H M M B _ C U W A L W W b N Y U E M W f K P : G ^ Z S [ _ N E \ ; L R L G U M h L 6 A T C O J ^ F Q H L R E = K F T N V = G L U K [ G ] N : M R H T O H Q P g K M G P H R H D ^ F K < M N Q T Y H m V Z T Y c N M N F = p B T U \ U W L V J J @ O M ^ ` D @ Q 3 @ G L O R ^ H K H _ R S Z E J U V Q I : J @ T T X Z X I ? Q B G G < P d P O J Z H T U J O S \ V r W ^ I = D C K B U O R T M S A H B W @ T V O J \ E ^ T R F T a A e K N Y L ^ N T K N X M G E : R c V L V P Q b ^ / W V = [ M < H @ ] V S L O \ L D M Q M P H Y Z ] _ M K K I ; [ i D O J N T _ H G V 9 ; E N R W Y K F K P U V X 8 R \ G L J N R W [ _ X M V H Z Z R N W H L T L Y Y _ N O K L = ] e P [ K B S H I S B H Q 8 C B T P [ K T Q K G Q W P _ _ K S G Y W Z Q K @ T L Q a R D W S [ N E > E H M Z I Q V I P I R D E C S Z L R F [ I C T O W N N I M M A J L O O C ^ e W N L U R I S Q K P W M Q : P o U K P K N O J I X S P [ Y C O < N U T J W L E b C P K M G D Z O V M K E D W T T P E I [ [ Q D H S S Q S G J T V T Q O B P I G Z H e @ U 9 M X Y K U R N E \ G K O J J : P J L Q M L S Y H M I R H Q V N Y W K F S U R R S H W O U Z I V ` X A b B N @ U I M K @ Y 8 P ] F Q I M _ : P P T S E M D P K L U ` 7 C R E ` N N X P D O ^ W _ S L C c P I L R I U D > R B I Z U K : J Q H R V J W V M ] Q T \ S Q J F T H Q T g _ P I C L [ U R T X L r H N A > ? F F R W U J ? ` . N 3 < O ; G ; A : N R N B O V V H W ^ [ Q J m T P O _ Q X H \ e S ^ e W O U ] K W O K @ R U L H D K L G 8 O M S K E G N D Z V R T K G O E S a P O > L D J B I U M V V j E Z F X G Z [ ; G K E R S W Z R J N T I L Z T G R N F \ = W F O S J K G I W d E T > X c N e c V Z X P C X \ A H V ] H J J R H J X P L F N H a R Q N I O T W S P [ J Y P V S X I J k X @ E B [ P R P D J P L a T K M J ` K F N V R J Q K N \ > V N Z K R U M W F X R c 0 Y K ] G G Y h | ~ ~ ~ ~ d V I G = \ P = D ` [ X A U L Q J T ] X a [ W [ T U P B c Z [ E N T P S = I U T V K L M C I C < @ J T V G V F I F G K K J K R U = K U ^ H X T G \ Y X W S < J L 7 A N T X I N a M c ~! !n!~!G!  ~ Z O Z X S G M T U Q B @ L V @ 9 ] Q Z F T _ I M [ S A P Q R V U b D K E J H N O G Z N \ Y P > @ J F V L V H A R T ? _ d = M N N Y Q V P : R Z Y Z T S Z O Q G H = G C j L M M ` ~! " #*#u#$!~!  s h Q E X [ R M _ K R O Y J O V E 9 V H G O K L T d F X Y Q M J X ] H V ] S M M P J J . A S ` T I Y N S g N L L U P W Y K F U [ R W Y T J N [ T [ G B D C M P O L K Z Q C R K e ~!~# % & %E# !~ ~ \ P P o ^ O V L U [ S \ U T R ? 8 E G L J Y _ S W L Y V ? X F Z I O U O F X H R > D V Q U K ? Q W Y P _ O X M S > A I H E V P J U L A X 9 ` a L ] < F P E R T Q Y R A J G T ] ~!~#~%~' & #~!~ ~ c [ K f Y Y B Q ^ [ L c Q Q X M U T O = N C F L F g g E c L G M S ; ^ \ Z I N @ W K V A P \ d S M V S I C G Q Q S ] n C S C < @ b I T Y c X ^ \ c M V D [ V G H ] R N R S B c ~!m# % %~% #0!c ~ l W G I < c K V V V H ] K a R A T T Q ? S I O H Q L M R Q N L L L G Q F H L M T T N < ^ N I W J I ; X G S ; J P C U a L 4 L N U ^ O T = b N C P B @ M T = S X J ] G T H [ T ` ~! " #Q#~# " !  y b H R > ^ R W W R N Q Q K F > X F F 2 ^ G [ N G L F O Q N K T X Q P I Y N W ^ Q U L C M H U I G A H R Y A T F T P O F U ^ O [ _ N D Q ] O P D C L m 9 S U N ] P C ^ K W P K P V ~! !~!~!q!  ~ v U J V ` M B > K N K Q P O X Y U B O H Q = K M J R B I Q R J R T D V V O K U B Y L Q R Z < P \ ] X P 6 _ I M R J H Q K P \ Q F J O S R V N Y M V U Q S \ T Z R T Q W D \ S e E K X ~ ~ ~ ~ ~ c d Z ^ N T Y Y a Y V A P [ W J = N R U = J X V K Z X Q X a D [ P J V H O X V T I S M V _ d N ? i J X Y S 2 P B W @ W B B M G C K T D Q f c 2 J S N ] F L F Y C M P O C > O T Z = V V K a X _ S O [ L Z R K @ c O J G T S H B C R U R R M K Q ; V 5 O 7 O ^ L O K J K ` ` B S J F ^ W J G O X H = O L ? @ O H J N Y R I Y O M d I P G O [ I Y E C N M 9 Q P B \ N B R Q N N I E ] V ] Z U S Z G Z M J K B P B = M ] G Q L U W A 7 Z W ? I P W K M I ? ^ O U O F I H \ U J R E S B L N T I J E N T [ X V E I V J M O Y J V L P U E A O S F C Q W C P U L N O ` J ] > F M M J ` B = W ] K N M K D W H [ Z N Y U ] B C D T @ Y R K = T O G A E N U f I Q U ^ I F H Z I ] F I ^ J F R T _ N \ J M A N K P T I T < ] G K I I S N U V T X a P O 8 Q B N I N 9 G N X \ ` C W = J R P \ B ^ > > [ X ] N N K H M Y b S U N X I Y N V m E 8 S T K C X < H < W M X Q V \ S T A J Q K [ ? L M L C I K T G M P I H H b V Y K M N 3 S P Y P I X \ T U H A ] H T E 9 L P G K ; F F ; D Y C H d ^ W G R O C F A ] H P A E G e L H [ \ M S L G c H ^ U Q X > S E J _ B F D Y W 7 E T d K U E m I N P K D c U F ] \ V Q L 7 N \ Q S F E E O X T D H W 9 R [ S R \ J J F \ F U U ; O _ W B > [ N Y P E E H c P Q ` X R W C V N M P A K M O O U > E M @ T ? T 0 G ? P Y A P V N O I X Z Y R O S d Q X T I G H W E I D U A C F a E N T ` Z Q H S M Q L F C M W ; X L Q T \ P T R U @ L G W W O H N W f W V > e B T R K H _ Q L X P U M _ Y K W Q D F C U P R S P N D C W W S [ O J Y @ L E L T U a J H Q c Z R I P W O [ T Z D E ^ B \ \ ^ ? W T J B [ N [ O U O A G _ H ? C _ D E N h L M G O V Y W Y K O G T H L T ^ \ K a H S W = T O M S G L B P b R X P R D E V M Q H T J R G ; K F K I X A I F T D P F L = V B M _ Q X K L P T T X G O M O P Q ` J D R C Y F P X Z O O O Y H Q I Q P Q U Y L Q ; ? Q Q S D M B P V S R c Z ^ A J E J Z G c G I X G ? Q = T E O U X O W N S R C P Q 7 J L D R S O O H G U ; [ V Y ` L J G a O M 7 F H A R Z J < C F H J D M Y Q ? D P V T N U J X B S P X J F K T Y Q C X W I S _ F V L J E Q O F F V E \ Q H C I g Q U > \ X R 2 V H N [ R W = N X Q _ K \ Q S G Z Y W L W S U S e N Z O ] K D d Q O J E ^ M U F f I > S U L Y F V P U R X Q M H E C Q R M T I M K X M \ Y F T U K ? R R I F N W b D W > I ? [ N ^ R \ Q ^ V [ A R V O \ Y Q R D = B M Z T M I I O N A P K @ Q K ^ P M P K O T 9 G Y U K T M ] K U U a S \ F : K P G T R G ? R H U N K M M [ S ` T A P O ` _ O O P ^ J Y C K P K W A R J _ T : R K H F J @ ` ` N N G ^ G d J W I K B X ^ Y V J R e H A b L S T F K 3 ] < : b V L _ d M D O I B [ P @ 4 D _ L J _ O < K W J Q P V D U B O R R V W U R X J V S Q N V K [ D Y J L E I E < S F K V ] b T V L K R I L I H W Q A E G X ` W e H B O K Q U K P M K U L K F P N N 9 T ; W a W E L I J C h K D T Z G E O > _ E V N ^ G B 4 Q G L B T F X ] O \ R R K : E H P G _ N N B N C R > ] T b = 8 U R D e M H J L Q J M J H Z M R X U G N ^ E ; M E L e M O X Q b X N L J K W F X > = _ K = T < 5 ^ D [ G [ ? E ? M G F G [ = Y I N T Z J P W K N I ; W V @ S L F E C U R c ^ C ] R P _ R = K F G F M S Y = S M H ] L F ^ i G Y J 7 _ U G T O V B I V V W 8 \ : U @ J D > G M G T 6 O D ; D F V K H = V [ O ^ a I X I N K L ] < Y Z T J A Q T W O P R H D G ? Q G \ T ^ K ` \ V Z M W M _ M ` U J F S Q @ H L V I Q X M C O P E N S O P M K V E I K P V E S D S A = _ L V L D > N P E T S S I ^ Z K S ` : R O D U R Z X E Z R H G V ` O R J J M P W b E R H C Y L N L ^ S O @ K C \ U b d E [ S G Q V O ] Q S O O M [ ^ M M O B O I X 8 R O M Q N W J Q > L B A N K @ I O P C O U S > X L P g G X W ? C L V F L C G Q P L M C U ] M H Z N c Q U J V X J P C = S F O V J H Y P G R C L N J @ Y S V W J 7 [ M B @ G Q R \ M K N Q F k b P Q ` U ] O V B L R a ^ I Z W D M O H V W H P X O M < Q f T V S M I P M T Q P A P ` ? Q Y R J = L 9 H T K T \ C F L = V R K N R ] H X R Z P i [ V K Q E E B G W < K M @ Y W d K O O = d 9 O K > N N Q W C > S V X U a C L U R > K K V J O O O E Q S \ V = R S P a X W K S F K < Y b T a ] G R Q ] ` X D N B C M G L C U E L O [ X Y W T 6 N ] \ D M A P V I U Q Q X 8 I K L A b Y L X S T U [ E Z Q Q Q H N O T O T Q Y [ E P W H M O , < N I E ^ K : M E K