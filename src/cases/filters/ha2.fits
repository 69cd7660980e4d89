SIMPLE  =                    T                                                  BITPIX  =                   16                                                  NAXIS   =                    2                                                  NAXIS1  =                   96                                                  NAXIS2  =                   72                                                  EXPTIME =                   60                                                  DATE-OBS= '2027-01-06T21:03:15'                                                 FILTER  =                 'Ha'                                                  END                                                                                                                                                                                                                                                                                                                                                                                                                                                                                                                                                                                                                                                                                                                                                                                                                                                                                                                                                                                                                                                                                                                                                                                                                                                                                                                                                                                                                                                                                                                                                                                                                                                                                                                                                                                                                                                                                                                                                                                                                                                                                                                                                                                                                                                                                                                              Q E F I E G V P O J \ E T Z U T K Z H M U D C Y H H J O J 1 G ] d S _ M B Q T < K X \ U Q J I X Q Z ; M Y E I T S J \ F E P D T [ X ^ M M = ? J W T S T \ P D C H H W X O E C T ; ^ C F F S H L H A J T U O T [ ? 7 E B R X H H G X A d C A X R P B N N R N ? L K G < D \ P L L S L ? Q O P H \ F ] I V O M Y K a T G M E [ W E R N S K W X L F _ S K _ T @ T M W L \ L D C Z Q W W N C @ C T V P F D A O T O N V O b Z I b C Q R \ K E S I V I O G S D Q H K I A P X J K S f Q X D N Y M b T Q Q K I [ R Q R W = ] a J H ^ M 8 K Z R N I V X [ S H : F I I T W O G G S T L _ S A B Z Y J R Y N D ^ F U R M P N O ] M O Z = ] P Q ^ V I a Z W [ V ? F _ E [ S M U T N L F A P T Q L M X ` F Q < b e X I @ Y R T H < K E L P L K N L U J R W Y ] P F C @ a V M e h U J N A \ I O V G G ^ W R S N V T L 9 U G P N L G G ` G ^ M d H I L ^ L S V 7 C ] I ` L K W = a V @ C Z R P c H Y O Q [ P _ M U P R U X Z 9 J F D W G G [ S J [ D K W Z J \ K J P K T G ^ ] ^ [ > M R P L Y I L ? A B Z W B V G N O I A N W N _ M Q Y F M L M J ? > M T [ V G U R L V a = B G B R a O a 3 W H ] K V N L F Y H V J ? S > > Q M U Q C S H 9 H M T C V F Y ` J B V A U d I P V Q V U T E Z ] X U D ` M _ H E I G N [ Q W \ H g N = < S F _ G 7 ^ @ Y K R E G G Y = P X U f k Z R J ? D L Q < 9 H \ [ X K > O I \ M J Z M W J N M R F F T > M C A A F P [ G S Y E G S _ I H 4 E A D M S ] I C B E K P F J L b L Z G W @ G Q = = E K M H O J ` @ [ P D [ ^ C L F J a N V V D H C R Q ? P Q _ U N H D < e H Z : J R Q M G K J A D N S M W Q a V I @ P N U O S J C E T L ; [ C @ J G M J F R ^ 8 F E P O N = I K J ? @ F ` Q O M C G S N V ? J [ V > V K \ B X J J W B A > 0 Z D T _ I [ i W Y U ? P J O G N N F [ T U C b I F Q T H f I W J S b A 8 ^ C T E H : U G L X Q E P H J L Z G I S S M I Z Y ; L N J L N V S H M : S J \ [ Y \ > F J E L K Q M A P R J [ I E J R Z R W ] D N W Q Y C B @ 6 \ O U D @ b f S ` 6 X Z Q ? L H M M Q _ H i 8 U Q C K W T U K J T V O E U M C V U X S Q Q [ C ] K W I Z E [ T D ] A P @ Z I e D L A J N E D G [ H K R P C Z R K G O Z Z a V @ S F L Y C J T K W L G J Z I S a P W R L a L U T b K R M T V S B _ S ` L G M N V ` S W S \ H G J D S I F M N X U P H E U : Q U X D C S Y [ = H U \ M E K ? U N Y E N D f V D ] D N \ C V D A Y F J X E A P H L Q U O ? L S S X O I N J ? C S N O E L Y 2 T J W @ G a S I a K e g ~ ~ ~ j b ` d Z Z _ F P Z W N ? K J D F B B P U O X I W W = [ d R F S M S V W X I Q Z ` g O O [ X W S N Q T N S L H Y H I N J O M P . N O Y P Z B T Q V T Z H G H T Q Q ? D ] U F O U X Y R ~ ~! ! !;! !  ~ r \ Q M N Z ? ; T B S K E A ` @ T R P I O W X Y \ E J a G M Y _ Q s a ~ ~ z ~ j V B Z O L \ I O > U G ` J Q ^ I Q F ` Y S J N E b N K @ T c W ^ S H O Y K D A S \ N Q U J W F w ~!;!~"0"f"I" !+ ~ ~ Q W c L ; D E _ O E ^ U R S @ P J ^ @ Y D [ M @ O W K M O Y ~ ~! !1!~!H!  ~ ~ c Z Q W P N O M L G < K X A J _ I Z G P > I N N M J R S T B G J P S J R G L J D ] P O M T j ~! !s" # #3"~"2!}!  ~ h Z > V P @ H a S b K B E \ J S P W F O C F T Y E b K I Y ~ ~!V" "~# "~" !W!  ~ S S a G @ E e C M e I X D H ` I K T @ H L < < I X W K T P ; P < ^ I C H m R Y \ ] W O R k a ~! " "#"h")!~!" ~ s R V P Y G T M Q P U P T Y P T > B Q Z O = 3 9 S H I O J ] u! !~"~# $ #h# !~!  ~ i B R U F L W \ N V L Q O V J Q X _ f ^ Z i W W Y > A U O U D K G O H O I H T [ ^ K S B [ i c ~! ! !(! !  ~ s a N \ k K M S S \ P T R T H ] W Q N Z b I F ] D Y [ V S [ m w ~!]" "~# # " !2!  } _ N Z I N X J R O Q K O T M N W M g t ~ ~ ~ ~ w m ] ] x a A G G F O H P O S d D O D J F M V ` Y f v ~ t } b ^ T [ V T Z V c L T X I F E P I S Y W G K ? _ U 0 R P O > Q U a v ~! !G!q!6!  ~ ~ l ^ L N ? S L U Y T L Z M G G H _ l ~! !)!~!~!~!9!  ~ f L J M M R W L M @ R P O ] [ C F V [ K O V L Y d N X C I X L T T M F K \ U 9 P C ^ J V R P T R \ Z [ S M G H J O J S X W n k { ~ ~ ~ q T Z K Z < A V I E J X D M c C X ^ ^ ~! !~"~#k$ #f"\!~!  { _ [ M \ V O A I ` ` N T A U H @ F F S O K U H [ U K [ Z G F K Z b W G I V B U K J f Z O K N K P @ b d N E Y @ H M R _ h a S O _ Q Z G U G A B < G X X U Y O [ J H U Z V g ~!#"##u$~% $L# " !  ~ ~ d Q L G N L U N O ` J M > V V P A J U O X M 7 e H L Q _ M L Q M _ J ; [ ^ ? O M Q N Y D V Z I U M I Y G G F L 8 V @ H Y [ P C B b K A D G C M I Q H N V W O k L L L S L ~! !k"i#3#~#~"n!~!  ~ e N > I Z T P U J C ; S : K S L T W _ Q U P ] R B D I Q I I [ S G U D P R M J M U V N P L X S U S Q T U V O a S W R O X U N M L O F G E L P \ O K C O X N Q ^ V J L X Z h v ~! !D!~!~!~!Q!  ~ s W N T E K S L Q G U S D C M H 9 M Q ? ? G G ] Y V [ \ I R M ; Z X T L N ` D P @ H Q ` N J K G Y Y U W S W \ O V I H : U @ A K @ F Z @ E M B O N Z U O = \ Z 7 ` U W E _ V R X h ~ ~ ~ ~ ~ d d Q H J A U U L U T \ M [ h ] K M ] O Q D V N S ] K P > > D > U P G D R T D H G N T T H T E P > I X V Q G U _ Q [ X W U O l T S R P J ^ 8 L ^ T W c M @ C J T P Z P L c D Q B I T O > I S L S [ I X X G [ N C M Z Q J _ I \ G H S [ : O @ 5 X > N [ L J M V O [ Q F C E P C g W I C B U O G K O Q P S M Z e X F N I K ; = H V @ O [ G N R c I G P [ X Q G [ I C 4 Z K F Y U N O H F V A W e ? O I K L M C B U P _ c J R P T J U I L T Q V M G V K a L L G L L W H J Z T O A A B V M N U D E P L E W J W > ^ Y [ B T C G H O Z U M > N C M H G Y I V R U O Q _ a F > U T W S M C P I ^ G J S S L J ? S B H G R H R Y J F V S N Y J 9 Q M Y R P H V ] W H X L > E R H X a R H O \ L B O R A < I L U Q a K G K B ] S V U X F V F X I Y P b F C @ F c I T \ J 8 > ` Q X M H C < D C L I ` R @ E L L Q R K K I S R Z R \ L T N Y ^ N < E U K R G H N [ Q U V G R Q M Y \ 2 G M W @ I D m I \ Q O A O V J E I T Q > P M B h W E F Y M Z R G ^ [ F ? X V X K F K Q K X K G V = W B Z W \ D Y N Q G T ? D I ^ [ W \ P R @ A H K O F E V ? O E Z a A [ [ ^ H [ g B ` a X M a N R U B = \ R c ? U W C J C U U M [ J U < P N N [ U D U O T ; > T [ K ? f M X Q T @ ? T ] T G J J ] R H F N H A T O 6 R O W T K W N A V G _ b T N M : P F M L G ? L S d W V L ? M W R M W G 8 S W C \ M ] X G ` N J R V T Q Q I I W X R F G Z P ] B V N P F G L L S V , ; [ O ^ \ S Y J S N X J U ` E L T N U G W D K ? L R S D A ? M L @ L H P I [ : S V C M ? E @ C U M B W d T < P b T F F H D Z I N @ H T K O Q M M M < S M K T T T Z Q Q L O L R Y I N P I Q S A S X O [ F S L ] I N ] Z h L E < c U _ J G J e A V P X P ^ A X K O ` M ? d ? N Q E D F I N Y R g S a S O L N W K M ` 7 J b U H U U E Q G P P 7 R Z E L Q V X L J Q N S V [ V G F P N S R T [ Q B F ? i I F \ H V = X ] \ K C B F L ] H M @ Y M N Q Z T Z P Q = ] Q @ d b e Y F K > B U Z D R M E U S ^ G _ < W V a P Z C O O J R B P P T V 9 Q b L > R L I K ` ] Q I T b J W G R O [ J D c V Q I X K H I [ E Z R G H G U Q A H K L B [ O B U H a L H Q Y B I X \ Z V O F W U W Q O M K K P O V Y \ O I \ Q K Y F O 8 V R T R O 8 B J L E L D F c K D K \ Q I _ \ L A T B F F A G P O L j H N Q N ? K Z Q I M ^ I P Q M B S Z L O X S J U Z U > R R > L V P C Q ^ I ` V M W D T J L S O ^ \ 8 N I L O i R N J L V F c Q 5 O P a Z [ ? K ` J W X E S T O ` I Z K K N L M F d V L Y Q L K N [ W K a I L T N E F O K X V K U X R O \ S F L b H S F W J F O O T X A T P @ Q R Y L W U O K _ V O @ R R Q X J M M Q ^ V P I N V Q Y J V P N U Y D G O E K N F J F J S Y O N [ D ^ E 9 8 R > N N L [ @ O ? I M R S J U N E O G R E U ^ E < U T M S F V K W I F a M \ W U Q T 3 K @ D ] M L R N = b b S 8 T R O K N V D Z K X = N Y 4 d [ a P O ] W L ; V H D ^ K C X Z U J ` O X O L L H R G B N J M X < C T W ? V O R G Q R _ \ b U @ B [ W F B F R K S W P D T Q O M j W R V [ G N V [ L G E O M W R S V 9 F ^ X J I R H O Q D > O a V E D T R O _ ? X O J V I J B K H \ [ = I I R C M X M W T M N T M Q B U ; M K C J L K L N T J ^ R E S _ J d X F H Y \ N S Q T ` L _ M e a B a T H g O M W J E E O V L _ W L P F L C L T J X G I O M \ V I @ U V @ \ Q a W J V U Q U H M M = P X O O Y U I ] K R D [ S J ^ O N O : M D S E I S J N N U X V T K R H P I \ H H I S ; O O F a E N \ ^ H C d N J F K L N Y S [ < R V E W X T R P Q C V V S S D O ] N Q ^ R F S @ X P H T P R V J M V H A X S U H N F A N 0 T L R W R J X [ U T A Q A E L I S M W K O _ F < I V F N X P W F ` Q ? A R [ M C Z M ? S @ R ] C B S L U G [ T O J T R B I L S ] O ; = = I K c H \ ` D K U 7 T = M O > < c A b @ I X Q _ > O J Q M B I T P X [ N S L d I X I J \ B G W [ P S K \ [ Z Q \ ] V S A > D L M A U A A E 0 \ G C R I N a Z m | r i v q V L K H b [ = R E _ Z S K L ^ M E F X [ O O K B J U U C K H A Z O L O D / D Q R X P O 9 J R Z D @ ^ T B G Y Y I Y R i F K D U Z ? W Y d X N T M J J ? B ^ L N H E @ T U K ; R D ~ ~! !F!~!~!~!]!  ~ ` ? [ C X L Z T > V \ N A S > ] L T N K D P ? ^ F C X 7 _ G N T I V J F A S ` R J U _ K T C F V T Z \ Q H R R O N 2 ] S I X O \ M O \ C L Q E H K N D > Y V K T [ Z E f I ~ ~!v"~$~&Y' &M$h# !x ~ ~ N F U Y S U J O a A D C O S j X J ] U P I K T T ] M : ^ L T F R P V F N _ [ Q L I U T [ B P L Z ^ M \ X ^ D S D H 5 K G C I D F P M M H [ [ W Y ; O N X O X J b U W \ ~!~#N&e*~.~0 / *~&9#~!Y ~ e [ E H = Y T O F > A M X P O X C I P L Q C K Q O C L O W R K K E J O S e l e k K s y a P V U F I X G D J F L T L H Q I Y V J V A G 5 P W K P M ; R S W K S C e Q Y { ~!~$g(~. 3 5 3~.E(Y$ "  ~ l K U D U O C L \ N J G A ; @ R V J @ S P \ M C S P = ; J H H G T G [ ] { ~ ~! ! !  ~ ~ t c I G Q X C W ? > A H ] D Z A ` O @ O K R Z S I K \ V H I 7 M M S R P R U k ~!V# &H*~-~0 .8*~&)#J!e ~ Z ` C : ] U b M H > T K V @ M Y K A M P T T ] @ E E \ T A J T ? : [ M l ~! !m!~!~!~!T!  ~ ~ P [ F Y V R @ G W J K N H G O > K G O I W F T [ c h F T > J R Z E ] _ N Y ~! !g# $~&7&~& $~# !~ ~ k T P W F B e R P R N J R E Q X N S O G O I U O G D J P G Z @ J Q ; b Y ~ ~!"!~"W"U" " !! ~ x ^ D ^ H P a Q T F U K M E _ G S C E Q d Q ^ a ` Q E R J = G ] Y Q M L b Q H v ~! !O!~!~!~!T!  ~ c U P ^ H ` R O ; X C P ] a @ ] Q W K L K J P W Y V M ] W I P R P X ] Z X Z ~! !p" !~!~!W!  ~ l Y D H L R T P b Q S M Q J ? C b C ` n s e q b Y T = U M M H E V 3 ] D H Q T S X \ { i ~ ~ j l d U U ] R G X F Q W Y Q N J T @ Y E R V N ` e D L A M V X D M [ X G F K J W c ~ ~ ~! ! !  ~ ~ g i P L M J V D X a W L T > T ^ ^ O h e ~ ~ ~ ~ ~ o a > H m H W W X \ D ] L X Q K M B _ N M a Q [ L S E ] g P I k O L U R Q O < O J I O E T W X S Z K B L M K N Y Y J ; G M N @ X V Z U Z b i [ R J V B R J ] I K O ^ e > T H D V U b z ~ ~ ~ ~ ~ k n R S Y H F K V V N P P T K V J T E K > K M < L X S F F W N Z J H G L O F Y O K H S S X ? _ Y ] R U Q O X W K ] \ [ L Y W P J Y [ ] X Y Q J R = T O Q L ^ V @ > N D L @ J H O K g { ~ ~ ~ ~ ~ o R E O 7 P = L N L ? b K M X i Q M T O J ? I J [ Q O Y S K Q U H V 9 > Z X R @ < \ N M ^ M H P 9 \ H H U W Q [ Z Z C ? P I L A g B A W N > O I 8 R F K \ W O H V G G ] V * I O A R Q b k q n ` [ k Y \ A P O H S 9 Y K B X K O D W V R G O H M H K M E K c X N T @ ] J S M S D Y Q L ] N A O P X h O W R N N Q S Z G ; L S Z J P T W C T ; [ O K W C G N D B 9 Y V N J G S M K c B B 8 S ^ R N Z W P K ^ F H ] X C N Z Q Q [ _ S V S W K O X ` B Z S L K X [ V H C Y R B Z S [ D K U Z A a K X S Y W @ : T Y W J D K L G Q c I I T I K O a J E a R E H I W O W ; a L X V Y D K 7 I H F H P W Y M Q V [ N \ [ N H K E I F I Z , Q Y ^ V Y K i Q ^ Z S X P R ` ? Q R R Y G \ H D X V T M S \ P V P O j c J @ ? M Q X S a f P A F ` U Z [ J @ J U T R S K V \ [ J [ P Q H U E H R Z J Y 6 ] g Q E G K V A [ : V G Q A O Q L J T G M V Y X Q P R C Q P c P i S G T T L V Q X L X O S J G A U P ^ P J S F W ? E K D B M M P E ] S F K g R T [ W ? T V a K C ] U T F R U T V U F I R H O P Q W K Q W T P M C N \ T L T W I N : [ T B R P G C E K = T 4 ] [ V L Q C B N J ^ R I J F P ^ W B Y Q C T F F O M S a W I R M @ I ^ R I G e ^ T 5 K M L G V H ^ F L U L Z b U i E W G P J O I W W X ] \ N I [ Y V J ? Q X Q E R h > F H X O O ` M T X S W _ b R M I D K T Q C U _ E P D > H Z G Q A V K S \ - B Q F S ^ U @ e R ] O _ Q H D S Q V _ @ N V C Q M E O N E T K V [ O V W : @ [ V @ L I U [ ] W G G ^ H O B N D L W _ J U ^ ] ] Z Y L C @ I C d M M J D I L \ A P 2 U R T X P S N V 9 < I P K M P Y b C d L H M I T H R V L V \ J K W @ L ^ Y H D V R S I M N V H M S A S P J N W T V K ? M I F H J X [ [ S P S [ P K R B O 6 > Y J H M ] B E V A W A U S b H i [ Y T O L I G E R N W K = R ? B Q 6 H B U [ G O \ D F E R \ M T G N O O B C a M ] W J Q N G \ L _ C N R H G P L N J 9 Y K M K O Z F M = Z [ V G N G Q M 9 D M K < R M e \ b Y S S ? Y ? Q R L Q O h D I N E M ^ [ Y Q W S U Z W D V g O U b Q V e L Z E T R Q \ 9 K P K 9 [ > B G Z C S P R Y a P H > J B < P M U R O J W N 9 7 T Z D D I < J M [ a Q a Y I ] 6 L L \ @ J S N K F S V \ \ O c V O B Q \ E X U G A S : P O B H > U Y b F R K U \ B L ] F _ I V U H ? C W U N K ] O ] _ > I D R L R G M c L T S T R K Q J F Z J Z a ^ A Z C V N O G D U Y T M Y T K I R a X C ? J W @ R B V Z > Q V Z < B F P V O M K ] R T G M K N ^ S _ N S S 6 J K P U X Z T b S R Y Q C O U V a _ K D E V C O V R U X B X I S H S U K R R I G W H F ? P @ W C U : Q M M l D D W \ P S F A P Q ? W F > Z U F G B X C K O U X Z T P Z M T X L I 6 S B Q D O Q T J \ Q C K a h C E H U R F Z G F T Q F I I Y E Q A b ? B I V L ] H C J O L = M ] B X J U ] C Y J E Y U S M R S C A M J L ^ c b X Y I H J L = > ] ` N W E U Q S H E K F O ? L O N C Z C \ F S P J Q K [ M F T E e D D V V @ T O L Y V M N E Q P S F P J H R m @ ? E W Z [ T J K Q J I h P L P Y D E h N M H S K Z N E O \ R G W ^ \ N L M L K G G R M W Q H J J \ P W G Q e L K E T : I T H O T E [ M ] I A T P V ? I f P J N D F C Q [ Q Q B U R H Y P Z \ I ` T C r W V ? L R F a ] h T O L I 6 U X ; H L > A R X H K R L U Q N H S I [ G X K h I M R Q O V R G U H F ? K K [ A I [ N R Q P R L \ H S Q R = Y Y E X O O I D a M V J G T I R V T \ Q R T U D P A S O = = 9 V M K K Q U A r A A O O M Q X K P K h P M R R H I V 5 P ? G J \ c X N S K W N H B F M K B H Q M O ` L J j P [ G T B ? Q b K U W V N X U H M V V D @ Y U O G O B > S _ V T \ Y M N R J V P B M P ] n E Y _ S A W C V E ; J G e E U Y I H ^ O Q I N \ 1 [ ; : X H O P K ] M Y ] H P ] Q Y P X I R U D G J R H 9 T U ^ G / Z T M _ T T S X F ^ N Q S Q L S U ; e Q O Q M M E P I G [ O H T Z V j S ] K Q D Y @ M 7 X V U P R ; T P Z B V M I I B a E G J @ U K Q J T M X c F H \ \ S 1 W C G = O O E I T ^ P 8 < D X N Q M < J ` H N c O P @ O P D [ J P X @ E I Z G P P E P E H U i P N D R M R K Z : L D J _ C O X U H @ L D I @ O L c J S C N R V U I X @ B T H R \ M Q G L U G R _ a