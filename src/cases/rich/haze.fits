SIMPLE  =                    T                                                  BITPIX  =                   16                                                  NAXIS   =                    2                                                  NAXIS1  =                  192                                                  NAXIS2  =                  160                                                  EXPTIME =                   60                                                  DATE-OBS= '2027-01-06T21:01:05'                                                 END                                                                                                                                                                                                                                                                                                                                                                                                                                                                                                                                                                                                                                                                                                                                                                                                                                                                                                                                                                                                                                                                                                                                                                                                                                                                                                                                                                                                                                                                                                                                                                                                                                                                                                                                                                                                                                                                                                                                                                                                                                                                                                                                                                                                                                                                                                                                                                                                              O ^ F f S N I X P P O X S F F V C W H @ N M E F Q E ? P V a ^ O 9 L Y M N U K Q B a T O h c W M X i X G Z a i C J [ S P U ; Z K ] ? G ~! !- ~ ~ [ Y Y E O X L B K J F f ~! !  ~ i V 9 K j Q L U > Q B P X L M J b J V b K I ` L K N [ B : @ ^ ~ e _ L E [ N Z ` ` V }! !  ~ a R 5 [ J E Z W [ ~ ~ ~ O _ E o P R R Z N U X B K @ E K R U z ^ p p O J Q ] i ~ ~ ~ ] U ~! !  ~ L n F C G Z R W E a E K W V I N G X X N M P B L V I B L L C J M = L K F N T L M M S ` > 3 @ O X @ C S L g [ h M _ L X G [ m t ~ ~ b R J G [ G P P \ P L X ~!&!~!8 ~ R ` O O G P o n [ L B H w q s o P U Z L I D K B O E B O U O d Z N G 4 c = S I Q V K E \ Q j ~!  ~ ~ O ^ [ r ~ ~ l _ V ~ ~ ~ d R C T B F d R O o g a c W W x ~ P L = P U N Z O T P _ U z ~!  ~ Z O S Y P Z ~ ~ o X z ~!(!  ~ O R P T P T O U O Y T W U T G R M c U E K Q R \ T = L U O T I O ; S W W N C A < M A T M X b R \ G O Z K T } ~ e Z Z U Y W u! !Z!  ~ C f b @ R J N T V U H ~ ~!@!  ~ Q H B R r ~!  ~ u N P V E R U U W S I O _ / < O T H P O E R E b W J Q : ` P R [ H M N d P m! !~!K ~ e a g ~! !  ~ Q Q [ R X J S J P ; F M W O ` b ^ a c ~ ~ ~ { a Q T H Q F Q 3 X M U ~! !  ~ j K R N E J c R R L V ~!  ~ ~ > X R Z N R V ; J G \ L H R [ I N R Q T @ V ^ \ X W Q K S D L W R G G J T Q R b P C X Q @ b = ; Q H P P j ~!  ~ g Y N ] b ~! !~!/ { d S S V L M ] E ; R Y ] ~ ~ ~ [ T ^ : A ~! !O!  ~ N L ; M \ @ G V U N _ ; F N P b ? < H T F @ O Y G d W \ S T K J N ^ K P v! !~!- ~ T O U j! !  { f _ R R P N Y 7 ` 8 I E V O ` ~ ~ ~ ~! !'!  t H D H O O K I L G ] ^ ~! !  ~ ` G R J B K @ F R C B ] o g F f Q ^ a h E T ? T R ` U \ d T [ ; I B M P F o ~ ~ m S M R 7 @ K B > W H G X J V O V L G @ \ U N ; P J i b ~!  ~ a K _ I L n ~! !  ~ F L Y G U P O T g k f Y K K O Y ^ ^ S O p! !F!  ~ U A V D S _ H O _ W @ k [ N H M N J 7 L F P @ : ] M B G b V k K Y _ R R h ~ ~!  u Y P _ g ~ ~ l K \ D I C R ] Y M W I R H k ~!/!f!  ~ ~! !  \ E S > P @ P c O U Y ] M ~ f Z E G T R R R F R ^ S O N Y E O N G O F J ^ P M X X b W [ W ^ K V C F G Q X ~! !  ~ Q J ` ^ R Q H Y S Z J R H E Y Y M V T Y K a U L [ P V v ~ t h T Q N Y O [ ~ x Y X d U X V H Y { ~!  ~ a W B P 5 S M M J g q ~ ~ _ f _ h ` H O W [ [ H W O O > G A T 9 N @ N I U Q T ^ \ U X X B ` c S c D O ` q S K K I N [ V [ R [ I 9 M ^ H ` K L J E L = S ~!V!t!  ~ q ~ { S C E F a P G Z J I ? J S T L V F U 2 O B P < J Q N P L I U V F \ ^ O @ W N Q 6 W N F G O 8 N Q H P Z V T ~! !  ~ ` H ? C I U Q X H b C J E M J G U O B B N G E @ L P T _ J O _ L W _ ; C L X T X N S N > Q R L x! !}!! ~ c B U H ^ U [ S M T [ R ~ ~ ~ ~ f Q H ; _ P K K Z b Q R T J F O > F G e I E M X Y U l ~ ~ ~ \ Q O D O ^ I G G G R d N H \ M Q U N N P F \ Q G ] ] L P ~ ~!  ~ ] O ^ G J J R J A ; b L D Q Q R Y S R J K P O N H L U Z I W V J W A R I 3 ? R a S @ N 5 J J U = Q Q K > P J J ? U h ~ ~ ~ a ^ Y i S S > h | ~ o [ L K Q J H W T ? I @ X B 6 T K L W A c L P R L S L U F T Q \ H ] V ` U s! !8!  ~ Q _ L ? P H K : W J @ k ~!0!d!  c @ R G P \ F b R O E K D X R E F W I N F = Z L \ X ~! !  ~ f \ S N ` V c I K F Q W l ^ r P A I [ I R \ S ` O P J F b P z r ` X Q Y \ [ u Z V U R \ I C S M M \ V Y N T I W ? O T M S : T J C C 9 U I I _ W Q R ^ Q G ` T X G N ] Y S S W Q K T X e Z _ ~ ~ z a ] V T e ~!  ~ c T L b = ` Q < C H Y F i Z N [ Q H O I L E ` J K T F A P T U R D X _ a d { ~ ~ ^ \ E V R H Q J G Q K I J ~! !T!  k T D d L N E ` S a O ^ E M F ] P H O d I G b H _ ` |! !  ~ Z M \ K i e U X O Y ^ X e ~ ~ w Y V R Z ] G c V ] L P _ L ` U N S b H b f ~ ~ w T K M K K _ H H P M R T K M S C C A X V Z Q N L N ; K Z d H I Q H G T c P Q R I ] V E [ L W F T J B \ B l ] ~!  ~ q N E X f ~!  ~ h ^ J M N B c H C S C J \ R [ ` V G 6 ] O W U B Y ; I T D ` I G W V t ~ ~ h ` f V N f ? Z @ W S O L K J M y ~ ~ ~ I Q R T G I S E K Z Y X R G S H k H ; F B X P P W Q b ~ ~ e Z R ~ ~ ~ v L ` E L A M m ~ ~ ~ h \ ; ` P V 8 _ P O X A Q S e M N Q ] b ~ ~ ~ ~ h P S > G K P I E V U O U K S a N B a O T N [ S G F @ O K 4 ] W j m ~ ~ b ^ D U K X R X D Z M _ N > F J Q f ~!  ~ t G C H P ~ ~ s q Y N F L N \ d } p h D M X Z O ? c _ M M U ^ K F A Q T U _ G K V x ~!  ~ ~ \ B S Q N X L H T N \ O W \ ? \ X b O a D g U B _ W S d : X R I B L Y L L @ O F T < 7 Z c Q o y U R j! !~!o!  e ` Q Q D L Y ~ ~ s ` H P X G I P d L X [ X U C B X Y Q F [ ~ ~ ~ n M O G T S = M I S H > B ] ] T S G C L Y 8 P S X [ @ Y E [ < ? I Y ~ ~!N!  ~ J c A A K G H R V Q Q V T N F U w ~ ~ _ @ L X R ` h W _ U T S F W b ~! !  y J A S c ` \ W V Q S B J T 8 A D Q R R ` L A \ ~!  ~ w C K L O X V a A S B L I P Y S G S M M ^ a S U I B J O F G U T P M K D 9 q R T H I J ; @ \ ~ ~ ~ u V w! !~!~ ~ c N T F L 8 ^ W i ] M J a I Z [ W S K T P T X ? Q E a W O L \ s ~ P P K M X < ? F O l T M @ M V B P U C = N T T N K Q P K Y K X K U h v! !~!v ~ @ D M G 7 Y R H O ` L W b W E W c q c Q X V ^ L ] F _ G T T F F B z! !X!  ~ \ D c t q V L d H A N N O S H O @ Y T X F ] ; v u f n Z b V N [ P U L W e E ` V ^ V T K K b = K E D < Q 5 F Q d Z V F Q O G b ^ S F W H I _ [ n ~!  ~ ~ ] X ~! !  ~ S N = ^ T U E X R e T F R S M T H T I N S W 7 J 8 Q ] [ V L Y \ Q Q N b Y U S C P @ = \ S Z i R Q m \ W O R G T W ^ ` M J J C C M J Z p! !f!X ~ S H C N K M P L O [ A E T U F [ H S \ M T I \ L N t ~ o R [ \ G L h ~! !  ~ b 8 v ~ ~ ~ b M A ` G W U I R \ Q b R [ J O R @ T P S N F R G I X ` L P X K S S ? Z W D J T G N R G ; V @ H C G ? [ W : W R J U H Z [ F ` E T N ~ ~ ~ Z O h \ x ~ W Q J T O b A L X [ L U \ @ R V ^ g R P W @ E Y L N ^ a ~ [ ^ J H a S T I T P f [ S W ; K O T N ` r ~ ~ g ` ` T X Y ~ e Y ] W X \ Q R L e ~!~!~!% ] T O @ H T K K J J M L ] = K @ X L K O J L O F Z } ~ ~ T O Q S [ V o { ~ _ N ` ~! !  ~ ~ K L I E L T X U [ Y S L U N W P B : R U T O ^ C J P Q a X o m k L S S M O A S O C 7 W U J d R O A = S N S F Y 2 L A U 9 J U V J Q d t b \ S N W \ J L R Y [ P 8 J X C e ` f O J K Z R P I ] _ P ; d S R ~ ~!  ~ d X G K R \ K i ~ ~ ~ g > W T J ^ R s ~!  ~ q Q Y X l ~ ~ ~ v e V M J C E I i ~!~" !B S ] K K ] Z N X ^ L G [ H X J V D @ H ] P \ U K j ~ ~ ~ l a 0 S b V R T b Q _ Y p ~ ~ ~ g ^ P Y S K M X K S \ V M S M S N M Q B R L D N X N ~ ~ v e ~!  ~ x b C F N K N Z K K R < K h H ] W p ~ ~ W Q O ] Q O 4 a N V a _ G c N X B Q C E O ; N K c J B V F \ H R ~ i U N J L F T \ N Y = Q E ^ U ~! !H!  p V Q \ K u V ~!(!W ~ a M _ L J a U t ~!  ~ f L Z P e ~!  ~ u ] K _ O C \ P J ~! !N!  Z T W R X T ? l ~ ~ Z R > M [ U W K Q S S A b K Q q i t U H O Y G X J D ? O G M N c ~ e p T D ; K Y M A N D D \ W C H H = C N G W P D P P s ~!  ~ ~! !~!N ~ k @ @ U U V Q O F e Q O V P X b ~ ~ ~ a T E Q Z R O G B I L p A J Q U g ] W H V P F L H P J a I @ V ^ ~ ~ j G T a C S E U @ E F R L \ y! !  ~ m > D f O _ d ~!V!e!  p M N Y P T \ j ~ ~ ~ _ L M F X ~ } { d D T B T R D Q J n k ~ ~ W C J c M K a ~!  ~ ~ N L W Q [ I I L Q T O > 2 O S K Z V I P C O P M L V U R N K N Y N L B S V K R P P U U c P ^ : X W K F N K R S Y \ X u! ! !  ~! !~!_ ~ m g S V ` I L ] R O Y S Q M F U ~ ~ ~ m J K K \ Y T M T A H A O T F E O I Q P T J S Q N K S S [ O U } ~ ~ ~ e K c A S S M R I K W D H ] x ~ z Q R F P B G A ~ ~ ~ ~ Y R : ^ 6 R \ A f r S O @ I G Z _ T Y c M K O ^ X W V S T v i P Q K H N F D F ~!  ~ ~ G \ D G b ? W n W _ L = L [ F X T M Y C \ ] S Y I J J O X ` Q N B K W U @ D M Q a X Q c j m W B R R J ; X [ N Z < F s ~ ~ ~ m ~!  ~ d i Q V W L Q P E = Y Q C Y A : Z ~ ~ u ` D T @ c H Q X N F ` Q U P V N a _ K Q G I Q [ Z W K V ^ U W c ~ ~ ~ _ ; B H @ H R \ F L Y I M U X N S M a H J O F T ] n ` h Z X S O _ b V N Z W U b H P E C ^ c X T O H \ P L \ ] ] ~ ~ _ N O T ] Q S I J ~ ~ ~ g [ @ A U K ` ~ ~ { Q T U J J I I U O G S C K V b = E O I I D C O B P @ V ] Q H B \ b g ~ ~ ~ { U V D S X J B D P U ; ^ K W L [ [ ^ ~ M U C K I E K D W Q U J K L V J S d \ j L M G [ ] P C L B F D I O Z I S Z 8 C U T 4 F K J Z V V B > \ T O u k J L ; U V I _ _ P P I = V Q 9 : J A I I G ` F M W V I I W L D N ] F E N G H P : [ M W Q R R J [ X Q L N I B d ~! !  ~ Y p ] X W _ R [ W X P U O R B M V g ~!  ~ [ 7 L H T e X e S T Y N K U T f M d Y I 8 K B 6 \ P A J B P W 9 O R ~! !  ~ e F B O W N J T W I M J : \ I E U W I N P Y ^ _ I F A S _ a > d N T X K E K P U I O I O P R S H > P L T U S V M J ] D T I @ M L P R K K _ T G U K T E T n Q N O ^ C i Y d X P Y U K T @ F O N Z B ? D Y K C T S N 3 a ? [ Y H \ B G [ Q S D 6 Y O Q D Q @ X H > Q ~ ~ ~ ~ U P V b M N P W W a V \ S Y Y ] Z ~ ~!  ~ O W Y Q D O O O E ` c T W I ] ? e J J I F Q 9 B N X B c V A K K _ i ~! !  ~ O Q H W H R Q W Q J X N K E = ` J R R L M O R D 6 ^ ^ M L M T X Y G J P J E D B R S L Q S G ; J S Q O @ _ E M [ P U X H W C S R F M [ S R D J L W P J D A U K F P s ~!  ~ [ I U ^ T R T ; H ^ Q ; F ? I ] S h O ; E N C Z Q W M V E [ Y P C M I S b X U M K a S Q c t w a R [ _ Y G A R I P K G B D l T \ Q u ~ ~ z [ O O E G [ B R Y G P H I Q ^ U < N L [ E T C D L T A Y C H U < W k ` u ~ X H I ? R N P ] G W Z J F e R L C N ^ 9 [ J C L X Q [ e C S U D G \ U F Y = Q D d g i < I ? K K M a @ P E H J I K T G Z b O T M W R W R G d K L K F @ G @ T H A \ Z n! !?!  ~ J P U W < J F [ F S F = J : X M N @ V G O L R [ P Z J U S = W P 3 I ] O I J a \ M U < S R i G R E C b = W J R D G \ T q ~ ~ c r J S V W L O Z G D N ] B M B S O S G ^ I R Q I V U Z P C ; ` W K H X S X W J X Q K J a ; ? V ` W Z V _ M @ ] O B F N 2 Q G K D E L S F U P F M D G S I M R X S n O b i _ k W H V U a @ K ] M = D _ A k M Z [ X I V U Y K V U F d N X c N ? Y K S R E N ~! ! !  ~ N B L K D S M U F c H M K O F H N T H Y X X S E I L Q Q X F 9 V S ` H I U S W S N D W Q ^ ` S W T R W c b K O Q R C c ~! !  ~ i b O T P S X J N B \ S _ D Q 7 N L L ? T [ [ G P S J R ] D Q H F I J K O \ P M U X _ Z 6 A K N P > [ E S O ^ U M M : N [ D Q J W J L P O P O J N L J L N ] B K P Z d ~ ~ | T H D L B Y W J H X L S [ ` ] V [ J _ P C D X _ N D F ] 5 G P ] R C D P N [ q ~ ~ ~ o \ W W N R H b U M I I [ F P h P J Q P G P N O ] Q W N E O X a b X P Q L D [ T F U G ^ S > W Z N [ S t ~ ~ m I c _ > u ~! !  ~ _ K Y I Y Y G W U V M L N 4 K X I H W R e V L U L I K V K ] J R N _ S Z H N D W I T A V J b D Q V X E X E @ C Q > > @ @ Z G T a C M O e D F G U Y H F H M P M M R ] ~ ~ ~ ~ Z I K D L S : L = ^ K H L M L N N O @ E P U Q O M N N P ] ^ Q L O I Y X L ^ N T X \ Z L R Z ] V V ] M D C L S G R M < ] N M M K M Y c F E R Z V G r ~ ~ { W N K E N G U ] S M K ^ @ J W o ~! !  n Q a O S _ r ~ ~ n N Y R J J X \ H R I g = M T G _ S w ~ | Z V F J C H = X N \ G I P N V P K U Q E E ; N G Q Q W I ] N W Q I S M X Q ; E [ M E M B O X F H P R b I 9 I R U _ Q W L J S a } ~ ~ K b S M Q C G L H S ] Z ^ L N T Z O h C N Z K E U O ` [ K T d O K \ L R P N E P C R ] A 7 I U @ > O J Z 9 W L ? L C \ P S N G O J ` M K Q K O 9 f ~! !" ~ t T Q Q Y 6 H E B C K K C P \ v ~!!!  ~ W O V T E J ] W c W J G V I ` D E D H Q S V X _ f ~!~"n!~ ~ m Y = I > W O R O S Q U L Q ^ c G D S U D X X \ O Z Q 8 T K D I S b X U a U D J W W P M ] E G J m F Q S I G V J ] P M U U ^ U \ U T D Y U C H C f Z E S M C b D Z W ^ V M N K O I B L L I L G S 0 L \ E ` \ \ [ Q P U = W N I M N L T I F Z P R G _ [ F X E I D Q 3 L S E C P V N l ~!5!< ~ Y Y 9 c Q K N Y ] J I L I L W N ~ ~ ~ ~ f L U ] V h C O M V R L ` M = < D J E M W @ G M |!~% '~%~!~ y J Q F _ I R N \ R I \ V T _ M h I J P C M F T R B M Q O Z P g ? N O ^ F I X d ` D P a ~ ~ ~ l f O O J Z ] k 9 N Q J X ] K e ^ V J Q > T P W M U O ^ S J W L g n ~ ~ ~ n A G I e b _ I M ? Z L P O O X S U ] V N N U K U F T F J G T U V b Y H M S I A Y J H C [ J Z b _ d H J L X ~ ~ ~ u V > S . Q W I V ? 9 \ T L N ` Q E p ~ ~ ~ k g ~ ~ z W I U B ` O M V R a L Q G O H P U N ~"~'~+~( "~ ~ 3 ? \ I ] S I F V V d K T P M B S Q \ E H L J Q Q N B O W 7 C Z Y J L \ U X a T \ Q! "N#4"E ~ V O Q Q a B O \ O @ J D i R M H _ U G I C Y J J a R D g ] M N d ~""#-"5!  X ^ \ R N N [ R P R F L P X \ Q U Y ? P F W K \ Y Q U Y b ] H Q ? @ E Y Y ~ ~ r Z V I K ^ D L S X O M U c y i s J \ I O U K 4 Y M K \ B W Y E N @ S S ~ ~ ~ n ~! !@ ~ j L B I K G a K L 8 M ` T U N T D S w!~%,( % !~ ~ U ? L Y I T S E R U M ] M N _ R Q T 9 M Q W U X R F X O Y F @ X @ D 5 Q F > H R O ~"*' * &~"  ~ d U O U Q L C K M H P N P 8 P S K [ ? K H L Y H T ^ O F D ^ ~"&&i* &~"6 ~ W V L N P - 9 B K F J P ] ] ? X E F Z M X L J J ^ T B ; R H N L C O O ~" "~!~!  e Z K J K G < L d S e ~ ~ n W W W ? _ P S J J J f Q [ Y L P [ N \ S n m v l ~!j!~!# r R I O D ^ Y H W L H A T c N ? B T ` ~!~"~"  ~ S G I J M Q g < \ [ W f S < O V S O R H U F I C D P E U W : V \ I M R L N I W S O K ~# *L/?*O#5 ~ O U J R W K T A P O N a Q C b N ] N A G L T H M H S [ L M P ~# )~.~*s#8 ~ Q ? J f N P ^ Q \ O V F I R O Q Y N J W ` < T E V ] Y ; ? U K P K _ ~" %~(~%~"  ~ [ V X F H G H A O ~! ! !  n U I L ^ ` V P D W H R H G T H Y S G I c a Y O ~! !  ~ ~ b Z M > U Z B K G T G F D D J F N M [ y ~ y ` ] Z F I J @ J O P T d ~ t b P ; F Q Q [ ] I K @ G N ; J W O J Y I \ K a \ X X > ? Y v"{' *}'7"K ~ > Q O F j I T S H S d I I F W e Y D P D E O < _ L < N M D > ~"[' * &l"" ~ L L H ? T T N [ M T 1 ; V J Q L ; A [ Z H @ b O M X Q N S O W ^ S V ~"~(W,-( "~ ~ M W S D R C G ] [ ~! !U!  R ] K Q T J D V \ C X Q F E ] J W W X Q W A P ` ` y ~ m L Y W V I D \ ? C S ^ U U K G K W D U U V F M H M B G Z _ G M i \ T ~ ~ ~ ~ V k R I K N Y K K G P ] A X R S T S ` A O : h L T Q I R i! ",#+"7!  ] H P c Y L O N Y B _ ] R > : F B F _ L ? > D P L F L N X E L _! "N#$""!  K H O J L J V H K H P R E > V K U Z E A L N P N R Q T [ R O P C R [ U ~" %~(\%~"  } G [ T S Z = P N N w ~!  ~ l L C M X I d Z M N K E S M O I 8 P : = H L V O K F W X M L Y @ L i W L A A Q ] S G G U L Q V S N S @ h ^ > O I 9 B c J > H i ~ ~ ~ ] Z A R Y O X ? T X H W = ] P G W p a p K U Q [ [ V L I X V ~ ~ ~ ^ H K J M i R b W ? R K J K P W M ^ O E R P D P L Q R @ K G L V K m ~ ~ ~ Y a C T C 6 N P 6 M Z Q N Z K J U A V O > N M O G ? S R F N L N > P R D N ~" "~"  ~ Z P M V N ] W I I I a t l L ^ b U U O T K Z _ Q f S F F S H \ E G 5 D K O b c K M I ^ N f ] Z O T W K G Z Q = D S J O W M a M W Y T L L Q S N L Y K K O V k e X R W D L T P T E U J J Q O I M Y k ~ ~ \ ] K J S C L M V ? S S ] D N ] O J M D C C P h ` W K e Y B Y T P G F = U X S D G \ N L F Q ` 9 Q O L R F \ X [ N ? K \ Z = N V X [ T O F A Q I _ < W [ W P K Q a T V X [ X D H ` z ~ } ^ S E M U R G > D E K C 6 ` f H Z > U d Y ~ ~ ~ \ I 1 [ K F P K H U H D V X V T F P G W X [ J L P X W W Y R M J N L J a Q S _ I V U [ O C Y ? a ^ V ^ @ O ^ Q R _ \ J X _ J J L X G > ^ U d W W R ~ ~ ~ ~ ` h K \ ; G H L K U O X L E K > G V _ H Z Q G L F L p ] I W E Z F P J S G J M K O : O J Y N G P G K Z S \ S B N H C Q F I N C @ N G _ V V K D a W Y X ] I L @ [ H V ? b Y M Z J F N _ V E W J e K W _ H N Q F I N K L ^ K ? G ` ~!$!  ~ T U W ? W G M U P ` @ I ` E N M W [ B M \ a I Z _ F I 5 F P H _ P ` L S O R [ O U N C @ j J P Y ] M N T e R A V Y I J I K X ` M O I J R N V \ P ~ ~ ~ w \ V P c N N J X Y O 7 ] P B C Y M V g E T U d U J ~ ~ ~ k J \ F S T \ S P E B O L P a W X V b ; T W N X S @ U \ J O P W Y Q ? D E h U : = c P a S V I _ ; W W I P C D W N 8 W L S G P P S U O O L ? L \ ` K I L R = > G A P D ~! !,!  ~ R Z _ N M U Y > R G J _ I U i m S = W \ Q 8 P F e V ] I O K C < H V ? Q C J N U K Z \ Y T [ Y b b P N G \ K Q M P C P U I Y X B Z O O J [ O D X d j x U U ] P \ ` V M G Q K P [ D K L P H R X N P 1 T R z! ! !  t c t } m W H U C B 7 X J Z S K L O O L B L ^ Q @ J U ; F ] H R M ] G I N P A = > A S H I Q Q T F @ : K V S b E J R C B Q k U K Z T T A N \ Y T M O V P j b P T G : \ V ~ ~ ~ q \ S > X I Y D M J L @ 0 \ T T T P [ R J J T X O X < M I O M ` M N = S U B R @ H R 9 \ H H ] O M G N I _ \ P [ F P C L O ^ ? R R S L H X I B ] I M f I ^ ? L B ? O b ? S a B ] G Y V F T S = ` U O P L a ~! !R!  ~ ~ ~!  ~ o W U ; J 9 X Q L U S N V P M S A O R D W K C G S ^ Z : D C ? Q X _ B S U K O M P 5 L A J T Q Q I ^ G [ Z N U D V Q Y R Q B L = Y L G E > I \ ~ ~ h M I 8 ] P d Y _ K S W X H ^ G K S W Y L e Q S Q H 8 > L g Q F M F X T I K X 3 ? M a W 8 R V J N F F L N K ? K R a V W E U V Q b K f M R A N ^ 9 D ? i F S J H 3 Z G > O S E Y g K V _ A 7 d \ a @ [ N d I O R W F X Q O C i ~ ~ ~ w ~!3!z!  ~ Q N K ^ N N E H K K T M F O F T d M U X X U K Z [ U M L P Q E [ h S Q L ] X V A W Y V H [ G W ^ V C X H = O J J \ M K U U X E P b L 4 Z T u ~!  ~ s X [ 8 J _ @ X G > G I I W ] K X U Q T J M I = ^ I N = T R Q P O \ O Q R H Q Y A H M S < U b G P E N \ Y O ^ > W Z a ^ B _ P M N J I [ T T 5 : \ ] \ = ^ A K S I ? K K G T b \ N Q M W O K I Q N ` F O T L U @ X 9 W W Y a i v Y K {! !  ~ k E G H K Q Y P H L M G S I [ Q F R F W Q S G C P A P U S E I O i X V L T ? W J W Z ^ _ Y < G T K O ; R C K M L Q M P H Z E K F Q e L T O g ~ ~!9 ~ h O I V A < C Y F P U W S O T Y S X S K H T S V G H c M R H V P ] R E B O S ] S [ R Z _ V E V R T I R Y T W Z D K D Z R X [ Q O Q O T C R U R : T Y G I D d M U f Z C J J G S K H \ M N L N L W T ? L Y a P M O B J A [ T H b D \ ` n q ~ ~ S ] U Y F Q M F J P C Q W W \ Y G O ] Y V M [ W Y P S I ? O d U e M A V P R P R H J S K S C H 9 ] V I ^ _ Y : T O O T N V J D > Y E K I X N f ~ ~ ~ \ _ U Q c ? ^ O T Q ] Q R [ K E N J C X H > I J ; P X R D O V R R e H Y I V Q W J Q C W [ N E Q \ Q B T k _ j B Z R S D J : L W K @ O N X J C Q I G P D < L P P @ M Y F J P A P T G [ R b A ^ < H J N T N ` f L I P I V E P U H J L D ` c T U [ Q O 2 9 < F K B Q K P ^ c l q ~ v J c ~ g ^ ` X W E Z S S @ 8 W R L R C D K A Y N D ` < R Y J I S F B A P i T R V I O N V G A X W ] J V M S [ ^ @ B F O f Z > O I S T W N U r M R S S P F F X _ S = A K ` Q K N C ^ G : E G D R P R O [ I R Q ` ] J \ ~! !  ~ i H S Y S ? E V V B P R k P L \ I E J Z P J O H N S I M D \ K R M F G W \ \ W O [ Y W L D D J O C H P ] K L < J K K V L V Y ] Z X 9 Q \ N U V U 4 D O v ~!  ~ ~ ~ ~ t ~ ~ ~ x O J Q ` ^ S Q L X C F j Z [ C J M O O W N C ] P Y I D N J U L R M Y R N Z 9 P > N Z G O B O R P N J N \ C I Z P _ H Q ] K M P M E U P M E C P O H J K W O O ^ Q T L ` X D C N E P F L Y T ^ G c M E S L Y ~!=!S!  ~ _ K 1 @ Q Q Q C J W G Q E A C O X J L f g e \ ] L Z Q V D G C e R J J V Z Q U a 8 E P L ^ M I G a P G [ H I G ] [ L O d H S ? S [ ] P @ [ S T E ^ d ~! !~!  ~ ~ ~ o ~! !  ~ ; M G D K B @ B E \ Q R ~ ~ { Y U M L O : S M G E M C M M @ T N U L J U K = R \ X I O W A W S V R V J E A J ? Z O H V H I K N ` f Q ^ Q X C T Z [ ? S C P P _ Z H I @ T W J J W K F Q K \ [ E I U X T L L ~! !A ~ d R < @ Z 5 H I M S C N U U b D L ] _ f u ~ ~ ~ U S I W ? J J I D Q ^ R S E \ [ ? K K c J H Q _ P B M Q E P K p L W a Z N C G U _ M T L P T V W P M p ~!I!?!  ~ ~ c n ~! !  ~ X Q J A L S D O U M O M ~! !  ~ V X _ R J J R I = N J Q O K O E V m H H [ K R ] X F J Q I L [ N B I _ N E H V F f W R I N N P H Z ` O E N T 7 T W N X X V Q N G R D B K C ? D [ > N E U Z G R I Y R A H U g ~ ~ ~ d a Y b P \ Z [ D L N U Z ` N S R K Y f m ~!  ~ W H R H F X L P ] Q O C A S R i _ Q U S D R e R 9 U L ` U h H < Y R ? V J \ C M G F P B [ ? Y H J _ ` ~ ~!  ~ s M j k X l n ` I 8 U Q O Y \ S P G B \ ~!D!7 ~ [ S E F E ? F X F R L M L @ V L F C \ D 6 X _ M \ Z W : Q S N ] T I ^ N D U = K ] S N O 5 G F M Q V W \ N _ I P G F ` Q M \ D N F I A Q U L W Z M _ M [ M L V J J N Y Y Q \ H \ S U O T K A F K V > T Q > [ L J I C F b @ ^ m | h \ L U U J @ Q V N K M N ] \ [ Q Q S 6 L T B R a I O L ^ S S B 7 U M O < O = S ] ? K 4 f b b I c ` j p ~!  ~ p O Q Q T I D h Q O K R W O P U X W _ I M ~! !  ~ V c _ T Q K M V E G E P N 9 _ M _ L S H Q Q P M N = D F C ^ U P ] X R F X I J G J C A P F _ C O ? N R K B > G c U W I R T H J M T B A = D D N R Y Z > I Q B N X V E F P D P R X ` Y [ M H N F ] Q S m = Z N ] H L H O X I H B a e U c Q m j U Q J I R Z F U Q ^ U I K \ E U V Z [ J L [ ] T D K O c U G R G F A U B S U ~ ~ j ^ r ~! !  ~ ~ ~ ^ P = K D G F O T H Z L b A b F c X A P L ] ~ T S P J F T 8 R Q V M L [ L J ^ D V d e a S d K V S G H W c ` v ~ R U A C O G @ E W V Q A M V S \ K L 9 _ N R U a c ? M X K Z [ R 9 W h J J S Y K E P f T I T I K H = P Y V T R F = T E d K S C T 7 W Q E g a ] D h H N V 6 a Q M M U P a ~ ~ z Z G 3 J = ^ > M c G : ? O U ? V O F H F V S Q \ O E H X R G B T O D L \ 7 v ~!  ~ y y!P!~!C ~ ~ a j N M @ Q L L N R _ a J G [ \ K N P R M D ` S h a ] G F X A N M T M a @ Y U H ^ ~ ~ ~ ~ [ S R O G J E C b ~ ~ ~ p L R Y H P K V F K X M E Q _ S V G T Y T F K L H R ` V I ] R ` T T J ` E R O d W S 9 a _ M G Y ` T Z N ] C V C G ` O X K K J N [ J < R T N N P W I b B ] M P @ L H Q z ~!  ~ X S 7 X A J D D \ L Y N ` 7 E D E X L I Z I L K b M H T N ^ C e T O C U V ~ ~!  ~ ~ ~!E!~!& ~ y p h G Z C J a E N ? ? Z U H C G G K N ^ V U c A F P D E V P P @ N M M I E E ] E o ~! !$ ~ b P X F > . R Z V p ~ ~ w J D @ X S K M W V N Y X T G O F C _ T J Y R [ P ? N L H C T ] H N O J R H E S G L R ~ ~ e Q E L p U V J F E K H ? Z J [ Q ` M V F = > J U \ N a A U N T a I G E d X r ~ ~ ~ o S J H J Y W H Q @ M O I O Y \ d W ? g Z Q L M B V R ^ c H F e 7 G J L \ ` x ~ v N ~ ~!  ~ ~ ~ ~ ~ \ J ; U W < K J < M Q ] I M m N R S ? J K S L 8 Y I E Y D Y P 4 G P i = W K O ~! !  ~ d A W < L J G K J c ~ k Z Z = L [ R W < Q R N 2 E F \ O > G ~ T L E J Q V W W V L a X R a O L M X D R J c C ~! !  ~ a ^ j L P 6 J N ] T R S J R T G Z K P E Q d N E c S S V P K Z T \ > J S ^ ^ c ~ x D Y X V I M _ L \ Y N H J < W T M S [ E J V G W E I S d W M W N F S = E Q X b V U X T i y j f ~!  ~ ~ V M T F T ^ J J F E a l Z K \ O G K T / V S R M T L S H K e O J Y , J X C X q ~ { l L E V Q [ T F L T H N G T U E t | ~ i L I g S f ` V V \ P F!  ~ G D N F X G E J C V A L A Y J P B 8 L H T T ~! !  ~ ` U Q U X Y B R E G V F M W V O G X Q \ Y 8 G X A J X ? M @ Z A F P K P C U T Q \ T Q T P T T B G k I Y R T M ] W O B K = Q O L N P G \ C W K E [ P ^ K V Z A h Z Q L W L X b Y s ~ ~ e ? < Y b M P M f B F a ~ ~ _ T k Z R Y B M ` S J G X Z B T L < G T K H J O G I N a Y G S B D W U X K P 6 7 K S _ V k ~!  ~ \ V W G K Y : L G : Z ~ b ^ M O A P M U V I H C R X U N V P L M ^ X n ~ ~ ~ ~ Z D I Q P W ` R C ^ I Y e a T Y ` j X A B P W E W J Q X E O \ R [ Z U f X Z J K _ X O L X H M O C N W G c K N X U @ T I Z N C A L J \ a Z N E H T A L R [ I a W Z M N ` ^ = H ` d n v P Q R N O G Y Y R ` o ` ~!  ~ g T Y ` ^ W Q P I I V R M L W 3 9 M U K ? O N T Y G ? M I H T j Y R F U X X n M ^ T I ~!H!~!  i [ E > b [ V X [ S ] ~ W J ^ W O V I S K P d J J V _ S X ~ ~ ~ j W ~! !$ ~ Y S ] U N M J [ P B [ R x ~ ~ q t ~ s ] X O V N L X = O G V e T K B Z M p m j J H M E < O J = D Y m @ S ? Q ^ [ J a C K b X ` E M M V S = M I X H ? L P E K N G N L S R R S R V B Q a I O M G L b V ] J D O L s ~ ~ ~ U X U > j U Y Q U > U N D T H O W M U K W T < K > G J U B \ c t r ^ W X V c E F P J K ~! !R!  r c D K O I L X I Y ` \ I ` W N M C I U N I J Z W T U T i ~!$!  ~ n! !~!~!  l V \ F H F F F P Y T y ~! !  ~ ~ ~ ~ a M V R 6 = N f R X L C [ J G ` m ~ ~ { N P C Z Q ; R K F R T J X P G @ ` S N [ O L Z b @ Z X U V R g S Z E B N W X I ] > T > ; T = L M Z I Q 4 c W I T S G ? U [ ^ L V ` t n d U E P b Y C Z \ N T = ] W I A Z g J \ X F ^ ; F K Y M H c e ~ ~ ~ q i I O K S d A \ V S ~ ~ ~ X e U _ Y c I ` K T N K Y _ Y W W B R R Y H U h Q 7 T > l ~!S!  ~ j ~!L!N ~ ~ P U J Q _ G S D S L j! !`!8 ~ ~!  ~ d T V U E T d V N F U J \ H L c ~ ~ ~ u T W T C O Q J ? D O I P G E P : J ` O W a D F N ` b F O T M T E M T S S U T L X B X O I ] W > W N ] Y B N Q T Q K S T S g K U I V V K S F U _ N X S L I ; R W P T S U S Q S 9 < N D F P ? N N K R t! !+!  k U ; S V D G L C I Z q Q U S ^ T M L I A T E Z Q R g ~ ~ W U C O K P I R K Z R Q S Q ~!  ~ p [ | ~ ~ ~ N G [ L f C A H X H U o ~! !  ~ ~ ~ [ m G M G H K U V Q R V P V S Z J c ~ ~ w O U O n L [ Y E [ K M V R O M W S ^ A T D N I S e B ` 9 d C L Q N S : G R C T M F Q P _ L I T H @ _ X ^ W V P J \ P O J S O Q ` Q Q ^ ` ^ W X O I H K H R Z L T N Z N R L ^ W X F E Q L K G N M K h! !  ~ c Q U C Q i O N W E Z V D S M g S I U T T Z I F F o ~!  ~ h _ R Y > M i M b d d > G b t ~ u \ K U Z ^ J M L P V V I O D Q T I V f u z ~ c g P M U T O E P [ E F W _ O N A Q = M ] d Z P C R ] R N T R Q : F O O B R Q G S ` f Y A _ ~ ~ ~ N \ N Z ` Z D : @ T I ^ D ` E P J > A O X K \ W X S T F G G I V < F R M Q U K J U \ T G K Y ^ P R D G D Q I 9 Y Z W T D B F X B ? T L U Q L ? _ l ~ q R O \ Z N D W > N O N G Y ] Q < M X R F P T ; S E ^ ~! !  ~ L Z K K c ~ ~ ~ V Z H I R [ U E W R O W I V J E T \ G R I S P ] O Z : Z Y f \ f L K Z J E P G C C J U O A L Q J T S P T c H W X p d Y p h S D W T L Q T b G B ] : P [ _! !  ~ t a I 4 9 R X X H O > _ L R Q S Z L X L O O A M [ G g C = N X C F D U S L Z H P O T M U X N D E O E W D T J G @ I Q [ T C c F A = C C ] L Y L M W U V M T S P J D _ N M M H N K L B P S J G T T a Q X I ~ ~ ~ ~ ~ G N ] U y! ! !  V V M P _ F O B J Z W R K g C P U G I D = N F Q Y M L M ] ~ ~ ~ Y d D G J A N E M Q G L L @ J P H X n c c f J ~!  ~ ~ V L P c [ @ 8 E Y N N Z O S G E g! !S!  | L I N e \ N Y N W Z T V T Q F = S N X < R S V R V 6 U c E H 1 P L W Y ` A F O _ J [ L R 6 S L R W ] P M N T E P Q 5 > \ M Q Q D W L \ L \ R K W < W V ` M ] U P ` < S I D B P H _ F L Q P G U T D R ^!  ~ q N ] Z K R L ` ~!  ~ r X P K M L F W K Q S ] B O Z T L Y V E Q ; N D J H U X y ~!  ~ T I Q Q Q g I > U a S I N Z U F K s ~!  ~ N Q ~!X!3 ~ d V U ? d N R < F > L V O V I K n ~!  ~ _ G P I L H } ~ ~ G S C N F J O l X D > H E \ ? \ J M L K J Y E K P ] L T M U C X M ? P E O M R P X K Q 8 T X T d H E b Y > L _ I M H G M S B T N f : M O P K L B Q N \ I N M B Z H \ W O X I @ U Q < U ~ y ` Y f \ F A O K o ~ ~ ] M T T B Z R ` N N C I G I I G H Q F V N J J M R C ? b n ~ ~ ~ i h > B ? F P Y B H F \ M I J V \ ~! !  ~ d ] ~! !  ~ ` N J L 4 E M S < I I L \ @ R D _ s n g T = V h w ~ ~!  ~ k P Q M U \ d l y T H ] Y Q V T J ? W F A S O [ Q X \ P [ < I F I F _ W I L X M U b U P D D J H W O J R T J X I N Q Z P L X S M ^ S V [ V ] A I S K L J 8 J M T D Y L D L N R J P G G ~ d D e I V = R ] ^ Y l O N H O S 9 W L V 8 C C C Q E R @ K J U I J a M F H Q J O U l ~ c N \ B P L N Y Z I E J X E ^ E V Y q ~ ~ ~ W P m ~ ~ u ] B K [ M W T G Y V _ ] X N Q ^ ^ U I Z H G i ~ ~ ~! !4 ~ Z K a > \ f ~ ~ ~ ~ Q Z Q R U F U P V Z B L F Q T L M R c K : b P c S O P U j N b L R K K J X J I N [ S M F Y ] Q N ? P N T L S H r J J ; b S @ U O ` I V @ ; N V N P J 4 Z L 7 L F K V R Z b D I _ c N X @ Q F B J P V P W T R U Y M K ^ C Z H P D [ B L X I L S Y E @ K V H H Y W U N I T W c F N R Z R V W N M b g m R [ T ~ ~ ~ ~ ` b a H I d W O L J T Z K P [ O X D F N h B f ~!  ~ ~!  ~ c W F H R R ~ ~ ~ w b K R P b V I \ R W V G M L \ G S Q P H R K J F E s Y c O ? A X c a R \ R J f U I 9 M < Q J V ] K @ M K R D C T O T b T D O H R X E R E ^ [ b q t a D G R F c Q X E a B B O Q D H ^ X D O G C K D I V R J S R ^ M M d S W L X S O M P _ G N = J H m j r [ J J U _ S O U E D R G 9 V L E D W I ? b N V K W b ~ ~ ~ e E L 0 O @ V ; R 9 L Y _ K T W L R K Q S P Q ~ ~ ~ u v a @ J V K H W a u p Z X 8 V E E U R H W A R S Q = H m W O b O O M G c H X E O Q W < C P N ` N N H X M L K U L G A W U G I P f B B @ G R E T J H P U R O F M S W l k ~ ~ u I 9 X I L C O ^ Y O L O S ^ A M X R D S R T _ C ? ^ W K Q ^ Q ~ ~ ~ _ X U K V G R P I S U Q z ~ ~ ~ ] I Q T U S P J K [ O [ E N M P M B Z T = _ 4 L S m ~!  ~ m F = : E H A L [ V R J M M O ? X C F c H I _ h l j g ? ` Z A d G P X ] S q G K K a P X ^ O D P H V F J W O U X W X ^ L H H \ M b I V P Q E L S _ K S J R P Q K Y U P E V R @ F T > ^ Q O H R K C 1 X Z M M 0 T K R [ S W ~ ~ ~ y J B G 9 O L R M Q L G U J O F Q K Q A M M O M O E P ? T W f! "~#~"r!  N L M G N b M G G O H m ~ ~ ~ b G N @ N T J H P ` ? ^ W H [ U ] ] C E O < P P N e ~ ~ ~ U M W W [ @ C Q M N J H > E Y B A N H P K H @ U A P I G Y L Y a 4 L F > L O W 9 M A O Y Y L X V X F N T @ ] Q ~ ~ o j Q V ? I R N O P V O L E A W N @ S W L O R R Z [ I N ? R C T Y T I L 9 C Q L [ K M I H N T F ` S J c { ~ t b D W ] Y J F J R M S S ^ ] G S L K V h O O V O Q D X E U _ ~"~(%+~(%"~ ~ ^ I d T N P J I Z [ H ~ p q X B P E L O a X R O M S [ L a d p ~ Z ] > T Z P b X ^ V ^ J U V \ C N _ _ X N H L I N Y [ R L M U K G E Y ] b h L I J Y Y S K H P F P U H K [ Q 6 W H \ U K K M O \ Z! " # "E ~ b a S Z Y R U Z ] S @ 6 ] L U e H W M L Z \ R I Q X I U ^ E T N G W Q V P Y k Z ] E L U X V > L I P j W S M Z ~ ~ [ H H T H D T X _ Z D 8 ] F V K Q W B N M [ G I P U ~$ +Q2 +~$  ~ _ T Y D Q S 3 K K X C V n L d M F [ O ^ C K R V W [ b z ~!  ~ ~ ~ j M P O R b O ? ] J H X N U B U G U W h T V 7 L Z N F K _ @ K i P ? T V I N ? P M P P R L [ J : N D B ` ^ _ V Q H E > P K K J ~" &~* &~"J ~ K Z V [ H 5 K T H Z U f J = I O Y P R R ` I ^ S H F O e s ~ ` a ? \ _ f k j R J ? Y Z N M L V C > P N Y R ~! !  ~ [ _ @ M \ E M Q H [ V M B G J A [ g H L J N S H X ~"~( +~( "r ~ [ N @ a H Q Y U \ [ M N T ] S W B R = D O [ D @ O [ Z ~! ! ! !  ~ ^ K L F L N A ] G T U D L K Q e M M N B I ; 7 T A J E O I E T X T R Q W f K C O Y I O ` Y O U Q J C J W S ` I W P P 9 P I \ S ~# )~.~)~#  ~ _ T S T ? N F U L T Y 4 @ Z L _ ? : S S S ] P X Z Q b ~!  ~ g R K H f ~ ~ ~ { V F H P I J D O O U V U M f ~!F!; ~ \ S l I Z M O H A N S [ F T N P Q < W @ I Y ] ` _ w! "{#~"~!  _ D E O O T @ d H \ N L F R Q V K N J N E C U ] Q @ e e ~! ! !  ~ h l F H E U M I T U c K [ R O T \ Y ] ] T ] X B N R _ @ R D P L > Q S N O L D S K N @ Q [ R F ] R P A T c Y B O E ] Q T B C S J ~"!&a)~&U"  ~ J ] S < _ S X A R = P J L B F W I S H M I K Z S I G W ~ ~ ~ y X K d ^ ~!  ~ w L Y ` E H K b P @ G N G U K ~! !  ~ \ E K T F K Z U L F S G E ` U X \ M I Q P 4 Y G ^ I i ~ ~ ~ U J V L M I K J B Q N J P P L U O O > Q S M d 7 D N K < a ~! !0!  j \ L B Y Q I J L n R ` ^ Q C N Q > J ; O C a g H [ U Q U O N \ J P D ? R P K U M M @ M I M [ H F T F S ] [ Z ` @ ` = W C J O T R S! " # " !  j W @ X H N X H F M I @ R < P @ T V A O \ 2 : o I < J W n ~ ~ ] O G J ] ~ ~ ~ { R S Q M M V W D W W S M ] J i ~ ~ [ J I = X H S K L C Y ; j L = Y C Z _ [ Q W A \ T U O d i Q d Z R I ^ H B N V G J O K @ S E R E Q D J R T B I \ N Z c e ~!:!~!  w b J i I S ? J Z F R J Q Z G P R < N C D D T P X K ; K I @ J C e \ M H 8 < Y P R M : O F : 7 U T l Y P ` ` j X V L F V T J V X G : b ~ ~ ~ d b M P T O c I 9 W A E 4 a J V N U L O H Q S L ? Q Q K N K S ] [ R R [ S W r s Z Q g O ] n f D J U ` K P S M V R X d J P I Z Y X P X ; B @ ] @ M M H U Q W _ L ^ I N G h K N Q X < B Q \ T V Q H E R [ A U D G Z M b M N \ J P U c K G Q W ~! !q!  ~ F V A A 9 T N g [ B K E M R B U G E T = ? U Q X ; ^ N N c ] V Y K ? G R J Z b H K Z ] L ? P l ~ ~ m V J O ^ I R R K J C R F A R D R _ L N W H Q : M T = O K N F M B J W ; J C G L X H V J A D B D X K K < Z N ^ = H _ X I S L \ v ~!  ~ c K R Y 4 E O V i S Z = E U @ J P J @ N T 9 M [ P M O C W N M R S U R X V U M D R Y @ W N X Z < E G X O H Z \ H E M [ U N < K G g F K X P S P Q ~ ~ ~ m c S ^ K G G U O U W U R J E P M H F P _ X B O M I L S G I A J P R P D Y S K G : Q W N > G L ~!  ~ ~ S Q O X ] B T J B D L U W L V P ] L = : S Q N L V T ^ R \ 2 N R J G W A T N Q ` C T N G S V F X < ` = P F A W T ^ V D a k U ~! !> ~ ~ w P S D Q K H R K E W K W c R @ U K a U O S T O W N H Q O C Z P H Q I D U V D T M E G N [ M R 3 K ] Q U N U O L \ @ O Z B P F U R ? > G ^ V : j _ K S ; S T M M Q F T J 8 I J N O M V O J V G H I P K F I V < K i s ~ V G N L C S T P 9 T \ V Q R ~ ~ ~ z w A = J C C D P L L ? C N V c F Z U @ O O J M H p G Z R U ; = : N L X M V S b m W n V ] W [ ? U J U ? K M S Q O ` n ~ ~ ~ w ~! ! ! !  ~ ~ P [ O G A J _ o g F Q H d V N = D a [ N ] N Z ] P P H H I X W _ H O B > L b S J V L Q S C A V X D L Z N H d ? V C ] > O Y N R X L G N U M K c R Q O S W 0 > J ? M G D R P P I R F B E 9 Z D V T P J Z L O p ~! !  | [ I _ M O A E U F R J Q I ^ h f Q U Z G P G W W O E N V U L T P I T a 9 L F F N ^ K M D 7 W Z J ? ? J K a I M P ] B E s ? ] X U P ^ I c ` N Q ^ T V ~!a!~!  ~ o ~ ~! !~!h ~ X _ Q U U [ ~!  ~ d K T!  ~ ` P ] j ~ ~ ] U N I W N D I G : < W O L E U Z B J O Y d ^ S F A S \ W H N a E X _ K J T L V W C ] T N L G W Z O M O X @ Y B M A A Q _ W F I Q N E F d G ; V L K \ V P R B L ` ~! !~!r!  q p ~ m K C f 4 I S [ T Z N W N K Q D P [ X B K M X Y T U [ B I P S V [ I I g Q ` \ U R J H L M U T B I V > M M h M H H U O D B V W Z T \ T _ E C ` ~!n" !o ~ D Z f! !~!V ~ x F @ X b ~! !% ~ } U ^!~!  t a ^ ~ ~ ~ n E M S M I O Q P L [ Z J Q Z P R U O Z J S P ^ H C [ V C W O a U I N K D R N W A I Z V E J H N ^ X E X > B A L P X L ^ G G < B E P \ P A g O V = V T B 5 P i U j ~! !~!N ~ ~ ~ ~ ~ _ H T ` L M L ? G I C ` G M T d U M T Y S ^ P V L Q ` M \ K I X J R Q W X H M E C A a C O M B 6 7 Y R U E 0 K R @ k L ? R Z O I Y M M W @ d |!-!\!  o R T ^ ~!  ~ w f D Z _ _ i! !)!  y U U!k!  X [ X ~ ~ ~ o g L F [ [ E R : K S O I M L L W K ? X ^ L H Z L P T C B T X _ O Q Z R [ U F V O F W P D N B I e D L H X D V U H K S U O H D ] ~!  ~ ` Y Y Y a O P R Y M Z Y ] U ~! !K!  ~ v ~ ~ ~ g b H M Z W N F T S [ M A L P R L N U C K D G V W \ N X K P W J F M O R Q W N \ C M O A P U F 3 Q K A L \ Q H B F N M X O \ ^ F \ P P 8 ` L c ~ ~ u c U Y Y b h l O Y ` P b I n ~ ~ ~ a S V ~ s Z O \ ^ ~ r a R C J T ` O S b X H [ N J U U _ G R B W M S \ X K V Y P q ~ k O I D L T T j L : U U N P O [ T P T W E Q 8 A I @ b L T P \ u! # $V# !. i Q = O B ] @ : H Z M Q c ~!B!' ~ l U z y j Z L Q ? W X B R d W Q ] B _ X b U P G < O T T R U S O P [ G / Q U X e U O L H O K Q L L T e R J I V U W N D J m \ D 9 X O ` T H R R K L ` E C i e Z I Q M A B T ^ J N T G O ? H ` a ^ B ] W t S S ^ N \ J g P M Y I [ C [ > R J M Q S Z O ? I B D I Y R T L T T N L j ~! !  ~ M 6 8 ? b _ _ J G K d N X B X J P C N _ G N T A C L W D J ~# * .#)~#9 ~ > N Y S Q T P K S b X [ ~!  ~ ~ U M a V Z W H ) Q D M I Z Z H M Y T W T S O G Z R Z J S D ] 9 E G \ Q V I V R ? X P H Y P N F a W k U ? L N H J K W I U > L Y B T Q O S G H P T ` U R C Y D N H J G Y @ k I G S Q C V X L R Y H V b Z U ] f z a U P F U M P T D b A ; C J J V K H F = R ] I [ V K \ D R f N Q ~!M" !~ ~ V F J b ~ ~ ~ ^ L Y G Z R E E \ M J F P M E S D U J R D ^! $Y.S5H/ $r ~ J = A T H A @ ^ U D L P v ~ y m S U O C X K L N I J E W N F P L G J W M ? M c S X J O Y K J J @ K = W e B M J J O K G 8 < E F Q S G Y X Q P V K > P D Z Q E O ] G j S S M Z Q U X K L C P U G L Q R H [ V O N M d @ L N D _ _ _ L l ~ P q! !  ~ W o G Y C T I ? H F O d ; O T C H G 5 N ? < B P Y _ K [ G d Z ~!(!~!~ ~ c \ O u ~!  ~ o O S : [ X D C = W Z ; O T S @ D _ X D J Q ~# * .>)~#( ~ G 7 T V [ W Q L S > b R M G [ Y T J D D J K Q E R T L Y ^ R o E K F C K 9 U Y Q S U M O E 9 N 7 E O \ O a R R Z H D Q D C V T 8 I Q Y L I P H I V U Y Q Z } ~ x j X W W M b W M U Q P P G M T = I = W L X O ? P T \ R X < e Z Y b \ ~ S ~! !e!  o R Q ] ? H G N U F G P I U O S Y K S D B D K : T E G U Y M d c ~! !  ~ R F N N ~ ~ ~ q I U M Y Q [ C T M E M M ? O P d 9 N R N V p! # $~#A!  r [ _ S W ^ V L J G L K ] L K M G ] T [ Q [ V M C @ U Q X r ~ ~ V F U I \ T ~ ~ ~ l O ] F X C T M Q N K ] N A U X M O b W N \ [ P s F [ K G Q S T B J Y V! " #'"2!  \ P S O Y G P L N B P T K @ D M T Z ] u ] U V V D S P G U H D N k ~ S u ~!  ~ z _ I L N [ J K Q U R ? J b A ] J ] e b P H S D P E c J ` X Z M f l o G D a H C f | S N I _ W G J W L B I R J c R S Z ] N D T V @ Q c ~ ~ ~ s ] S I F Y O T L M > F O ? A U K S N H I < P T L 8 > ? L j ~ ~!  v W \ V F r ~! !  ~ K i C _ W D N > N < P d X X d V X P T N N K O U N R U F S Q B ^ \ R ~"5&~* &j"D { T L R D T R a G J G T S a S I W X ~ ~ l M R Y L G I = P T M I U m L Y } v i \ N K ^ b O j S W S U P U = Z M S J N Q W L [ C a ^ Z f ~ ~ ~ f R e v e B > C ^ R X V L C a S = @ Z G S X B \ V S U Q ` M U j K N M ] : Y Q T L Q K h J N S X W O G N Z S R B K I @ W ` X ^ P L O M N ^ ~! !  ~ [ N I V k! !o!9 ~ ] J G U B D = N O Y C T [ M H U f { i U M P V [ F R ^ d O Z J Z E H ~# *.. * #* ~ M [ 2 S ` b V K K A S d M ` L Q o ~ ~ ~ X M i D O U V P M E G 9 ^ S L w e i _ M @ Z C R @ ] < ` O ? C F I T > G V A S S Y ^ g ~ s ~!7!v!  u v ~ ~ ~ t K a E e ] C L ^ V g > H ` R P O O T T I K a L [ U L W U S U K = O I Q O F V b 8 H S \ Q A P ^ S D Q V I > U K [ = O E G L W c ~! !J!  ~ ` J M i ~! !  x Q E X K X Y H Y I ? J D : V M b m ~ ~ w \ Q L P K X C [ G D W _ h B ~" &~*>&m"I q I P ; E B Q S 9 P [ ^ w g O Y [ S ~ ~ n W H C Q V N ? P K I V S N ` { ~ ~ ~ X O L R U T N L Z H X ` K : G A \ \ G F K O b ~ ~ ~ ~ ~!;!X!  ~ n ~! !  ~ \ > U L Q ? N F N N ^ V 5 O T \ \ G M X M I N d \ _ S M Z B a O W X V V M K J P H @ < R K H S O C = Q K K W O R O B V I J Q c s! !l!  ~ W I K T \ k k g J e o O J E M S Q R T L G L F f ~! !  ~ P b E K A J ? S G J T I W E a! ";# "(!  k R J S _ R M R K [ Z ~ ~ ~ n g A G q q Z H ^ H A U N X N B Q G P H X ~!w!~!  w C L Q B T E L H N J L K L R N L L S M A [ ^ w ~ ~ ~ ~ ~!  ~ d k ~ ~ ~ z M C I S N R Q b ] c K Z Z C A J C \ ^ = Y M J N N E X J R N I Y T J J K M I @ L R [ L [ H Q L M N R L N R [ e K Q g ^ F E C O ~ ~! !  l [ H Q = F M \ J W ~ ~ ~ S J ] F n b ] K E N W W o ~ ~ p Q ^ E L O I G Y B N ^ S c S B h ~ ~ ~ ` X S c Y ] T P ] K S Y ~! !  ~ Q 9 ] W B W Y S Q L Z @ \ N Y i o c ? R ~!~" !5 ~ ^ H W W S ] P K U P T G T W 7 P W E E V b U l w ~ u ` a p l E c ` u c X U \ Y M Y F D L T M X [ @ ^ D O g ? T M S S R P ] O Y Q X U H L H U T O S Q R P I J Z H I X O X b U X T U F a T A Q J M J Q H J _ z i a E K J K N Z E D w ~!  ~ z U Y | ~ ~ s ] G M V S m ` v ^ N R H K c [ I E J Y F c L V N L W T P V L 4 C S H f X I U T ` c ~ ~ y U Q h Z C O ^ R O R W @ O X ^ ~ ~ ~ Q S ~! !B ~ j O Y 7 I I k ] Q _ V M q F R F 2 L R W F T H T d Q C K T D n a N f R S U K M B 7 M P > S S R S N U P = Y Z W G e W Y ^ S @ [ = ` ^ V ] L W _ I O F U U \ S Z Z \ J F B = Y @ J T F P V L D R C N Q K _ X S T B R V K l L J _ Q g t ~!  ~ ~ O W ~! !N ~ p M H U ] g O a [ Q B : G V R S O K E O Q Y T C X Q I g K O b H P N I C U K 8 k a ^ q U I L K < D ? H M Z Z O N U f ~! !  ~ v W W ~ ~ j X M G Y A ~ ~ ~ o ^ 7 : J I Z O b K N ^ G \ U ; F Z T \ U \ i Z H @ M U L K V c P E a F d D C _ O U G J P H A O U D F T \ A X L O C T W I E V O M K M R O L Q V I d E F R E Z ] < K P M F Z X c J Y G X L d T Q H N K b E Z F 9 b R w { } V W M ~! !' ~ r N R C M F U H K N X U V H H L P F M D \ D M _ F Y N J G N ] K B U U < \ Y C S F ^ @ a [ N K M @ P P R ` K F ] K [ ~!S!|!  g K R Z O > O C X c h ~![!) ~ Z B K ] K H D Q U O ` C Q R p c e P e Q d @ a I 9 L T I Z G f Q K R ? J P X P ] A C S U U Y ^ = J J L O Y V T ; R B @ X H S Q 6 O b > Z O V A J ] l p \ ` Y T P e U H I 3 K C : ` N H M U L = G O N F Y \ J Z : G G U V _ Q Q ] ~ ~ h i [ Y H g V P X W P a X R S ^ Q T E U _ V V J P Z M U = O S L G Z S M [ T N H J M L V I ] R J G _ H D H R Y \ W d e! !|!~!  } Z Q F R [ K J W E d! !W!I ~ [ O B W O N Z Q Q D P Z U ] ~ ~ u L W W W Z F e r b W X D T P E J W Y N B Y 9 ] Z L Y N B U _ L W N U N Y V 7 M C C N d = L G ] B 6 T Y C E M N p ~!  ~ z D T P N : L = T _ d k Z H M R L 9 V P O N k I [ g U R [ T U L O b I h T ` W ] I Q O = K o ~ ~ ` ] M W E J d T T ] c X Z I X F Z B 7 L L C Q D R M T I Z U ] W h N Q c R N 8 H B < P G D X R P w! !S!u!  s P J ` H L J R O K f ~!  ~ ~ ] T M S \ R V V Q D I V d n!  ~ ~ c [ N B e ] ~ ~ ~ a S F G W S M D Y P V G P K V O E Y Z E P P S S H _ S E S b I P Z Q ` B < N X B S W @ X I _ ~!D!~!H ~ S ] _ R c W a _ ~ ~ ~ i X H S O W N \ f y q Q N ` U O 9 Y C Y W H H M L c U N V < A K r ~!  ~ } Z c I R ] T J J V J N W I V U N @ \ U L N H J P \ O T M D X R Y e V @ H D M U K Y B N O K 7 b ; ~ ~!  { P I P U L > Z V S M ` o ~ f \ A C G Y Z U A _ Q N b K V | ~ ~ ~ W W Z W R i ~!  ~ i Y F ] ] M H O H N J ^ M W L J Q M L H M W H U I Y J S b b ^ F P T C L S E a E ^ O h [ V W ~!~"B!~ ~ Y Y U U M M S {! !>!  ~ a U A 9 W T ~ ~ ~ ~ V F f K ] \ N L U U V D K N V _ : P H d a p ~!  ~ ~ Z I M F _ R D G Y g D [ L F I D L Z X K _ M I O P E J U O N \ ~ ~ o E U Z R W @ P f I S N H G M F h t W H N J H O Y a Y @ O S c H L ] U L Y b Y V K ; ` ] L U b ` z ~ r \ r Y F a z ~ ~ ~ U ` X I V f C T I U D U _ B < R S F C P < D E T R G Y \ ~ ~ ~ M Y F Q S 5 B C J Z ] 8 X L 7 |! !U!  ~ a O ] Y L O ? ~!V" !t ~ n \ W M W M ~ ~ ~ x Q W K T S L U = F > i S R L R R > O \ ~ ~ y ~ ~ ~ ~ ~ ~ N F J X Z K ? N C A C Z H < X U R M W 6 O B W J K T H U ~!  ~ ~ P O R F M U A F A E I J O [ P W K N I N K R Z L N O X Z S > S S O ] N Q @ \ J M O Q I X H Q U P g Z : V K C e a k Z [ J \ K G R ] = d F O V R S P W R J T \ Y V L W O S H I Z ~!  ~ ] O [ P ? M B Y D I J H D ? P Q d ~ ~ V M W P P U = a ~! !~!T ~ ^ Q K O A j f ~ ~ ~ r j R ` O L M U X U U E X O a N I H h! ! !  ~ h ~ ~!  ~ s E G G N L b ^ E 6 I < b Y P < U K L L [ H O H Q O L h ~ ~ ~ p J H \ J d \ X J F D Z V j ~ ~ X a L H c L _ Q S V J H H C D \ V R L J h ] B J M T ; S X W M : G W H S C J T S N e Y U U Z n o y R Q K U S ? E X B K P T A K R B [ S A K V M X ~ ~ a M R Y M X P ] J L J _ K N Q H W D S T G Q M @ ? ^ f B Y ~ ~!  x L E L K I = ] x! !C!  | R J P F _ X X V ^ Y = S U M X U ~! !5!  ~ m u ~ ~ ~ T Q B I _ K S [ D [ = R C P N d T M 6 V E P M W U Y K f _ p [ Y L Y a I E Y : G A Z K M ~!  ~ ~ A V J 9 G L ^ P T V K L 8 Q P L I L c Z H M d e T \ H T ; ; M O O R J J W G Q c M A H Y X ~ ~!  ~ Y Y O J < O R T R O \ N i D K A O V K L J \ Q ^ U R R K E H M J D K ] H X O X _ L a ^ Y Q M L > [ S < M M d e p ~ ~ Y D E V O T }! !p!  t X T @ E M R p r [ R Q U W C U U b ~!  ~ o [ Y x ~ ` l E Q ? N R E J > K I D I R E : F V K O R X d Q f G V M T V H B b F J A _ G R ^ T i Q h ~! !  ~ ^ \ T W D W 8 J f I ^ G P L I O L U R D ` ~ ~ ~ d X U Q Z L ` G Q Q N c R I X C I K F V ~! !z!S ~ o Z H N S ] X E P M F G Q E Q K J I X T W G P J G b J Z X W Q \ S V ` L Q I I W U S U P O Z N X O H Q P k k F ~ ~ ~ p H T > F Y s ~!  ~ m [ K U b W r ~ ~ q Y T @ g Y L H S n } ^ k G Z M c J ^ I ^ ; ; _ 8 R C H H L K ^ L Q 9 L D X Q R R ? Q T G X K L M \ Z D d L 6 N V D Z F a T ~ ~ ~ f b M G I Z S V I M W _ K R > 2 = R F Y N Y ~ ~ ~ s X N C K P X P Q S e M J I V P B K T X h ~!J!J ~ Q L W K T E Q d ^ K N J X R N @ E 7 N C V C < H G 5 B G X E Z P F ; [ O N C L X Q M A \ V M Z Z Q h B [ U Z U ~!  ~ z ] I W M W S c { ~ T c D ^ S W ~! !  ~ U R S ` Y C I H S ] Q S 8 X P Z X @ G L M H I K M J C N Y E = U ` P P S Q Y H W > D N P O P ? Q K X b G ; L B S L 8 K G U [ T _ F T J B H J > X A H T R < P ^ Z E O S N b W } ~ ~ s b m X J K Z I L D J Q : \ G H L O @ S Z z ~ ~ y T k _ f V S @ H L b _ Z ? J R D C Y S E J G M R > Z J G : Y C ] O T ? F E I J ` M T = R S K B T B H ? U c I V T } b e O W P J Y I W O V V L N G X \ ~ ~ ~ ~ i V ? G U G 7 L W H L O V > N e d Y d O K J K @ ` U A O N M U ` O P M I Y O S C ^ O R g i ] W _ Q V I J A O S T S P P M P X L [ S P K E H E X I M S C N T [ T P P T G H J I V n v g e b K f D S R O G L Z Q Y 8 G U K S W S z ~ m ` K ~!  ~ } I W V L S 6 M [ C P K I E E K X \ > j a q T h M ] X P S R M R J R ` ; C U G T i \ E Z W P H P V P X ` a k Q L R F D K [ U C ` J U V D R G U w ~ M I P H F Q W I X I Z J W P U ~ ~ ~ f T U Q Y T Q V N H V K G Y D 6 E H S P Q = R P 3 c ~ ~ ~ d S @ J L P A I O Q X E G < R L ] A P V B Z V Q W W L ] P Q M Q ] Y O T ] R F J S K S L G R Q V M Z b ^ Q J R T f W Y D L O c s! ! !  o g ~! !  ~ ` N = T V C W G : P 6 ^ Q R O K _ x ~ ~ ~ F O = U T S ; I B > f P H U O Q W : K T a ` @ K D ^ M E N a J L R S Z M = 8 K D D 8 M ] P Q S ; W T V U N \ E e O C I C R Q R J H n ~!  ~ f T d V Y N J K Z E L Y L S G : H a R P I L ] e U k! !%!  w O ^ H S R < P B S O Q U S T V D J H K W T ? T Y = T I K F N _ G O P R 7 V T S L U D R B J N 9 @ ` X X Y [ F F P U U Z ] C O ~!'!~!K ~ n ~! !  ~ V K U U G ; ? G R _ [ Y I F @ H M ~! !9!  t K ? a X @ ^ X Q G V Q > D \ K V I O D S H L [ I W ? W @ F B S N T R N Q L O U N Y Z U u o f C P V E E N T J T Z N N P T < \ C ^ b ~ ~ ~ m C W P B D T T ] M T V D E G P F H [ I ^ Q E g x ~! !K!  ~ R N J P [ R T k O Q G Q D S [ ? Y U J S ] > [ T D K G G U P V T H V J @ W X S F V L c V F Q S @ T Q P Z F M M C O O [ Q S N ~! !m!  ~ R ^ ~ v z G P L H E Y N Q R Q _ c M \ C N _ ~!$!%!  r R Z O Y D Z R Y G W G T S T B E Y [ V 8 O 7 N L R ? S : B N T M I M T Q E L A V F k u ~!  ~ s K a K O U D ` ` Y M ^ P X S C Q A X ] ~ ~ T T U F Q O Q F N C - m R U P L S \ o a I Z g ~! !  ~ ~ ~ Z N > T V Q W S L N A T W s M U N Q R U V m 9 k B A L G P T P a _ N R ; S I J i Z ? V T M U ? Y H b K V T W L 9 O T X I C \ M s ~ ~ ~ j N P \ [ V B Q U F e T Z G G a e ~ ~ R Y [ T j ~ ~ ~ d L M P I N L Q [ T M 9 H L F R J O L K T Y ^ B L S C D N A Q D A K D X M J J A Y \ c w! !  ~ ] T H S > M H H Q d d _ W D M M U Q Z ` W d U O E E [ M q Z b \ l Y T Z O S A V R ? C ] p! !~!~ ~ o R J R a ^ M H \ Q K P P @ I L X L Z H ^ I \ ~ : P B M V X T ? Y M H X P U K L X _ U H V Q W I _ > O Z K R T A N I J Q ? K G a L a W V y N M ? S R S N > U = X G G A T n ~ ~ ~ t g A \ L o U Z G S U ` P S A D > O Q Q c U N T S B U J = @ D T X O T A M V O K M T P K V ? [ E \ < P p ~ ~ ~ ` H Z U E ^ S U i y ~ w X I O F N F e h N ] H A A L K a ~ ~ ~ u ~ ~ | _ K I ? R J d L I g! !~!X ~ a P 9 P R Y I a T M M \ L I _ [ F d V [ O ` H j Q _ B G L K N P T O N ] U P I M @ J F W V @ c d k c Z Z I V U X O 8 A X ? T I ; ? C R Q c k d C M O d = D Z S H H T O L ] v ~ ~ i U X R O ` U D K N O R P Q K E L O Y W Z T L A X @ j H P C P N a J M _ V W ] U : ` C [ F S J S D ` c g ~ ~ o W P = N \ C D b r ~ ~ ~ i P Q U k ~!  ~ m ` _ Z H W U u ~!!! ! ! !  ~ p U K I ] < J J S d ~ ~ ~ g X Z K K W L Z I K < P M W H S M L F ; S T C H M S K Y Q M M O P ] : ^ I M [ H D P S P W R [ ~ ~ i l L F X 5 ] V ] M ^ D _ I C Z A V d G X R S E [ N P b R U g N V C N Z T o ~ d Y U h S ` \ J J I S I P R \ \ I F K P ^ 8 S ^ W > P K T R a N F V T H ^ T H @ V J Z B T I J P F L U ~ ~ ~ ~ ~ ~ K R P G i O X o ~ ~ ~ W N W X j! !~!= ~ ` B M M R S u ~! ! ! !-!  ~ t V Y Y \ V O Z Q ` Q x U ` c Q N U R ; F L P V H B N H H V [ U P T a M V @ m X C T Q a Z W E > Q T J P P Q E V _ ^ [ g ~ ~ ~ m N ^ V U R R T N F M T O H Q E P I Q U I T G L F P M S Y I @ T V G J W D b O S F S G G J C C ] J N X U ^ L W a N V T K ^ \ O X 4 E A M Y Z [ U K ^ R A ] Z B X ^ B e J E ` X R Z ~! !@!<!  ~ S E V P 6 P D d ~ ~ \ G C M L x! !~!~ ~ p W T P D f ] o ~ ~ ~ ~ ~ ~ M Q O P M B > V P W : O I G H @ P J H a N D P S P @ T a b h U R R Q Q J M R G ] E T U _ H R H M U b ^ G P 6 L F M N G ~ ~ ~ ~ Y S N H P H ` J W S C _ I e B P C 4 ] U Y ^ O @ Z Q M \ N Y L V F O J Q ^ I D M J W A D F B H X S \ O W a I b N M T @ X L R P I V c U R b E N K X Q Q i X K W ` ] ? R \ [ O M C K y! ! !%!  ~ o 9 P I T A B 4 c I C K V W O g ~!)!^!  ~ = R T [ ] U V ^ W Z d j X ] J K R f L K > _ ^ O X N P P A U T Q C O G F E Z F V ~ ~ ~ x R V D R F ? : g x x l G R R R D W I K [ 8 M 0 L R R d m t ] z Z ^ f T L N D D X P Y P 6 K M N M B K Q R P J G k X O K E e J M Q F V I P U D Y P P J _ F M Y Y L V K K O L M G @ V R F R : E P E H = W P W P N b ` q ~ o W E K K ` G U E H O [ S N a ~ ~ ~ ~ r I K d M ` l L L ` H U L V n k N ~ ~! !  r \ W C I O A M R \ R U N Z ? W [ B U > K G A ? X M B L P C K C R Z T D E S T < Z ~!  ~ ~ a T ] N X R e ~! !  } h . K P G 9 P c V K M P O O W ~ ~ ~ c D W O O Q E ? K E G E X O j : @ O I C J S D J U L I R A 4 I H U _ Q ^ @ Y > X P F ? A B I Z G X k s ] S V b X A X S T I Y ] J S P O R D L b A E W L d ~ ~ ~ U ^ D [ L M U U P b ~ s ] X ^ ] _ e W D R S S C L V L Y \ _ L q G Q \ R ~ ~ ~ g b T Z b e L Q G N J c C M Y \ N H O N M _ R > P P O H : : V S N S L M U N H V T ~! !  l T D X Q R G W ~!*!  ~ f J E Y E O V a G R D P K = \ ~ ~ ~ t M T N I T X S L Q J X T K K ] Y G S J Q > W e H M I O V T C A Y M U H W I P [ i 8 P J R P X V x ~ ~ ~ J S H M G C \ S E A C n D T A L H D W @ X K g _ ~!  ~ H L U L I D ` P e ~ ~ ~ { m ~ f g U h D P K M I N S I L M R R g W = V Y \ [ Y p Y J W B ; R [ N ^ N M Q < I H T H E L F A J I I B ? I K H L T e X C P P Y 8 G g ] ~ f G J Z d R T K b ~ ~!  ~ m c D P T N > b Q S Y D T T G o ~ s E H ; X \ ; U K Q S K X B Q ^ ~ ~ } W W L J V _ V H L Z U N N S Y N R E @ R d Q Y J O X Y S O T k ~ ~ ~ l D O S ] S M 5 _ N P l N E J E G ] N f b Q G ~ ~ ~ ~ M M Z b U Q J W C ~!  ~ ~ ~ ~ ~ k c > L I P K C V I P e T _ L H C < _ M E W S L V I 8 I H G h P N T I U K : c L O P A = a E b T U W \ V ` J W H M N N V L < W O K F Z Y U U G J N Q \ b z i p t W a L M W \ R M J Q F c y k e a Y J T e ] M N J F W I G J T ^! "F#$" !  c N ^ V H Z ] H B F W Z Q G W J : 8 G C P O R O P Z > W < g ~ ~ ~ \ B V O G ^ U Z K U C D W [ P Q Z [ v ~ h O ` ~!  ~ ~ ^ P R H T G [ B ] l i ~ ~! !1!  ~ W \ ^ X V K = N T R _ ? T e J V = \ O J F L H T X G S Y L ? _ B M i P v d c Y M V C U P B I ^ P J U R I Q T U Q < D L U F P I E ] O N J I R ? : ^ D J _ Q Y ~ ~ ~ i [ R @ V M _ V a ~ ~ ~ ~ Y V Z ] F k D U F U J F G L L ~" &~*1' "B ~ f K = Z C T N H P N I G I X K a O O N Q h ; Y W M Q H N p g y ] C f W W O ^ D P K P W H B K M V V ~ ~!  ~ Y W ~ ~ ~ s Y I O T V N K U < a P Y ~! !@!  ~ ] C V W A A M D J W o T W S E c D S N P G _ L R P ? B R E I Y H E R ~ ~ ~ w s \ ? _ 9 O D ? ? ; ] C R I H X V P J Q f [ Q C F C ^ ^ D d B d P K C c N Z e ~! !  ~ y g | X O V l [ N ~! !  ~ V e O U a T S X L c W D Q Q T ~#9)~.}* #$ ~ X Q E G C 1 Y [ T Q V J P \ V ] @ U _ J [ Z F Q K M L K K ] Q R J ` O N [ C P S Q M R O _ S W O b ~! !  ~ Z Q \ w t Q Q G N K M D I G Q a S ] s! !1 ~ [ ^ I U ^ K Q L J f ~ ~ ~ e J ; P R F [ [ 8 a N Z Q = B H U J b M I d ~ ~!  ~ Y \ [ W [ [ C B E X M D O F T T N I N A H Q W \ G b X P [ ] L P I G P K N ` b o ~!  ~ u ~ ~ ~ ~ | ` a R ~ ~!  ~ e F J N \ F V W O Q [ R Z E [ m"D' * ' ". ~ S J ] D < ^ P S G A Z N \ R T \ ^ P M R Q F R N T S Q Q T ^ V D 7 T J L W X Y P U U L S Z C J K R r ~ ~ ~ Q M I [ T Q ; @ R Z I A R W ` V I X ~ ~!  ~ ` K M : C I K W _ ~! !c!  ~ X U D I W E M U ] M I S > I T @ h H N O O } ~ ~ ~ j I [ T T W P P X \ M ^ U R P U ] J M > ^ ] W Y R O X T Y C U Z s b K H L 7 V Z f ~ U t ~!"!I!  ~ ~ X ` j ~ ~ h U T O ` [ Q H E K V Z L > [ ; ] ~"G#O"4 ~ d Q [ V W O Q F V J T > C N L C @ L E V b Q U \ I C I N F [ ` P K ` S H [ X E L H W X U > V [ 7 M Q h j _ E E f T \ [ Z T X L Q K V Y [ H ` X ^ b ~ ~ w O P F X M K T Z ` ~!G!~!A ~ [ Q J d P ` C > A V X T P [ L R B Y \ I M _ g U n P a T V U P D Y ? E B ` ~ ~ ~ ] D P V Q N a R S N W K V [ Q e ~ ~ ~ ~ m T N X [ L _ m \ ~! !)!7!  ~ ~ ~ e Z ^ [ K B T Q A _ P b X : R G V O D L \ ~ ~ ~ K S B X R C E X O Y X ? 8 ` X G P @ V R K S D Z A a P H T F X D N M > ^ Z Y c M D E C M N J c H P X ^ ` ` ? P X Z M R R Q G X ^ G ^ T M Z R P F U ` I g W C O 9 I Y E T @ H o! !+!  ~ Z [ 5 > C Z D I I G C Z O H K J ] U Y I U @ ` T D L M I W K ^ W H L T c ~!~"~"  ~ e P R K X N b H C J P M C S f! !P!W ~ U K O Y [ L Z V V p ~ ~! ! ! !  ~ z d P L L K A [ [ M i G S V I X L B R c M ^ b K B K Q V G B Q U E X 9 I P 7 X G Z [ Q V _ E C H H D N [ a Y @ Q G U b O @ U O F Q G N S U N U X b > ^ H S Z h W V V L S L [ U W S F _ S Q \ E V I U K J L V V G Q R T [ L M F n o t [ Q [ J G N ^ H d S W J I P M V g m W X ^ V R E U b = E O @ O H X U M G b!~%U'~%w"  u U V R M \ V D P K G M c ] e! !m!M ~ b \ E L I U S V X a a t ~! !5!  ~ z I Q S Q K H L ^ D H E N B U M k K J P C G Y H N M K B T _ T N P W B T R W G M Z [ T H V J Z H ` O e Y Y J \ @ I M M G \ R ] Z T K V B K H J R P J O M P P X \ L ] 9 K U M C f M > K X A S R K O ] \ P S K Y X M M D E T X n T T Z I ] I J P R U R I ? I @ Q I W c ~! !  ~ S O S U L D W Q ? D I P P U b L ~"R'~+~'~"~ ~ S G Q W 8 U O \ R X V F K Z ~ ~ ~ ~ I U Q G N ] R N W H J V ~! !V!0 ~ W Z T ` P ] K 4 L b [ M S J C A I I 2 I K K X T W R C A \ @ B B Z Q W K I K G g ~ ~ m [ U Z N d X F S N Y M Q N K W P 4 I R F U I U > K V B G J ` N Y \ V T N D K = L Q 0 K B _ Y L C ` W S O S H E Q O T M ? Q P J R K U P R S L I P Z d H Z N W U J A U J V a @ t! !~!~ ~ Y T B \ L ^ P P C S L [ 1 M k M ~!~% ( %}"  r W L F F X A M O @ I F [ ` N P d g [ D O d U L V H Z J S V Q ~! !]!  ~ a S H A G Y @ H G I F O : Q I _ > I = W _ F G Z I R Q C h K R \ B Q C U E ^ V o! !  ~ w I W K I U M Q J H f \ D Q I I P b Z O I P K D b S T D L M m P U b b K L O O S X U \ Y E P R P O Y ^ ] D K Q J O 9 O M 8 C O S T Q N J K e 5 Q H L I R [ C C S H M N U X R {! " !~!  ~ _ \ V T \ e U D L O R Y R I ] [ ~" "~!~ ~ J @ S Y Q @ ^ S T V J X L L Q Q Y H J G U K B Z g L R H T W a ~ ~!  ~ n ] V N J C U D A > C W f P R a e O Q > Q P \ K P B X < C T K > H I H \ D P @ X t! !  ~ ~ e Z X Q Z M P 7 W L N U [ R Q P \ I i ^ M 9 P E M C b D J I ` v ~ ~ Y E S V | g _ T < T O ? _ ^ N F H O Q S T U Z H S J N I N < ] R D Z P Q I ^ T L A J L U N \ P X ] I P j ~! !  d a U T V X 2 U M C S N V ] M N I Q T ~ ~ | _ B Y C F ? L F Y N V _ R N 9 N I ` f E V R G P S K G K X H [ _ _ ~ ~ i M N A Q O Q ^ J U T P V M V I S F J ^ P [ L N S c O H K W O X T S \ K U \ _ P X o ~ ~!  ~ { P R [ M W E H ; K R X L [ < J _ Q @ N [ M P L R S R J K F l ~! !  ~ [ l ~!  ~ n L S N [ c L Q G C U ] J A E Q J X K J L T T V I F U M A E K L J V K ^ c m W O K Y @ A V P W u ^ b 7 H ] R W @ @ Z M N ] H W S K G G E H G M e P _ E S K P Z H M P ] U C R N Q ] g U G Y a Z R R H c N k y ~ s n Y G J \ L [ O S K B K Y G A b S D Z U C \ ? < = M H M A P Q Y C D j L ^ @ V O O N I X ~! !:!  ~ [ W A T Z J K W ? = O K O U X L I C ? C Y I I E E L K Z U p! !  ~ w V ~!.!~!7 ~ ] L O Z M C V K C @ H U R P d T M ] S E W \ S R V _ M 4 C S X V U Y ~ ~ ~ ~ _ R H L G G L I J Z M Q Y H F W O F P D N k C R C R R [ J e D V H T P g L V A P ^ G @ @ O ; O F U N u c P I Z K L U ^ F V ~ ~!  ~ T P @ V = P P h N = < ] I O ^ V P [ H J [ K U [ [ Z M W K F S K R 9 e L I G N f S J R O x ~!7!  ~ P T N N S M K [ U X U K K E C P I C R A S T @ P L U G D X M ~ ~ ~ z P ~!&!~!. ~ k = L Q H Q M S L Z N ] ` ~ ~ ~ d Z D 5 M \ X D L K N Y ] S Q @ O u! !R!& ~ [ \ W Q I G P S _ Q M V G U U Y U L V M H F H ; Q G D ` Z e G = 8 O I K E J N K M Y M > @ c K J ~ ~!  ~ c P d H M = Q b ] ~! !  ~ d R J @ [ H Y M D ? V W H V T R J ; X R L B M R b f Q i D N ] T < O O V f Z G N C K H H a w ~ ~ c I R M ] V P H 0 D < M A I O Y L V L X L N ^ O P \ I X E R \ C b O V L _ ~! !  { M I [ Y W J G T Q U 9 [! "C#j"q!  k c a U M E i V Q D P K S M N c ~!"!x!C ~ > P G I P H Q S S N O J < B P G P M M G E Q S T J P M E L D J S L a ` M > @ I \ L [ T m S D Q C ~! !~!? ~ V U Q O \ Y M ? o ~ ~ d Y W O T H ^ R X F U \ M G Y E _ Q 7 ] T \ P [ s ~ ~ i a N Q 9 L R > P _ ] P e \ O K j S T H o O X L P J \ L G ? 7 T d J B a z ~ ~ p G : S 8 N F V > P R Q S Q E K 9 X Y A j r m ` a U ^ [ ] < : L E ] T ~"R'k+ ' "y ~ E 7 G P = a B J F T L E E Q X ~!$!6 ~ j P L H W R c K M B H T ; G ^ W S I L g Q U N X I F B N U L U E J G T M P J Z N ` Y M Z N m R C E ~! !o!. ~ P h X Z N ` I E R p U e G \ I V W Z Y H H S K d \ I > J T V \ K K O d ~! !  ~ Z O Y C F I A K L K F D W L L Y @ E N L C Y > = M g f > N Q Y 8 N g! "~#~"~!  h H G K W H H M H 9 ? W f C A S H J O I R g Q ; G F O p S W A V F Z ~#j+ 0 + #i ~ Q D @ J : ] W a \ C X @ K W N c ~ ~ m f L O U C U F E V I F V K ? Q S C E H M N A Y J [ R U Q M A ] _ G ^ J Y C < S I T a a a o { U Z ] f ~ ~ ~ ] ~ v ] L O H I P U e ? W H R V F ] E O ? C A Q K d \ F P H A V Z O I i x ~ ~ v V Z F O H ` M G Y ` W Q R N Q S P H M O C Z K D ` k M [ H W I @ J ~"f( +~'~"} ~ V Q U J V I U G P L L P P N e ? > d O Y R R C \ E \ D N X L A X P ~"`'!+ 'S"e ~ G P B J M D 8 K G \ V 6 V D X ^ d s W ; S d G Q [ U Z N E ] [ L d ` F R S U B X E T F T J b G I K < h V O V F M H E 5 C E \ ~! !  ~ U = M W Y Q T!  ~ } i A V J T V W M L ; V F E O N P E P W O @ C g [ R P R M R S = c h } n \ J W f S B I X [ R P S I h i c ? U I K M L H > Q W ^ N P V A \ M O ~#~+~2 ,N#~ ~ _ E ^ I L X A J E _ J \ Y M L V J S O R B d X W L W a G < O G T W g! "'#]"=!  t G Y R ` _ N U C L ^ J V F S K M ` : H B N d T < f T Y _ M P W C K ] = B M R V Z ; c R P ? S a G O H R O P M m V P 5 U G X d! !~!~!  h J S @ > ^ G! !  u ` O O ] I O M A O e N < H Y ` N > d P ` R N Q P N R ^ M Y T S H ` I N Y T > F Q ? @ E T [ T S u ~ ~ ~ b M T G [ O Y A Q W D S a < N I W - ~"~( , (D"~ ~ [ S W T L A P ^ K h Z O V b E \ H a Z > T M \ L G \ N 5 E J P A P M g ~ ~ ~ n X F N W B I P D P a O O K L P I R V J V P f ~ ~ v i V @ C L K Y X L G U K J G S O T ] _ B g G c P R O K ] g ~ s ` f P O D X a! !]!~!  q ] T J S Z G ~ ~ v H h K ] Z Z ] [ P G U ] S K Y [ B I K \ H [ T X J C A J Y b I 7 F X g X C ^ I N C W R I B d U |! !  ~ i Z h R T F Q R R K A ? K G _ U C _ k! "q$ "~!  Y T O K W M V A K I ^ I H N T R Q \ ? J ^ K P ? ] ? Q Y E = O F P S @ K N P D S = S ] T S A U ^ @ V < E a g U T N X M E _ ~! !  ~ ^ N J O M ^ N X U U ? R P F U V \ s ~ a e D G a W ` I X ~! !  ~ p [ [ J T e } ~ ~ ~ b F G H G Z T n ` L K ] P c ~ ~ ~ I 8 \ L N P [ S @ [ N P V H L S N X P b R E Y U B C T Q > U U \ Q K Q Q 6 [ 6 S g ~ ~ ~ [ P ~ ~ ~ ^ ^ U O a R N K G U h Y R Q w ~ ~ ~ X D X D W N V A J U ; L W * U N Y m Q F Y A R ? T ] d F V E E _ X ; L [ M Q E J _ ^ P K N O E ] N I P Q C F H B Q A 7 P Y \ ~ ~ ~ ~ n U O S P A F ^ ? T H I A ] < I P ~!  ~ x ` I k A P S k ~!~!~!  ` W [ Z ] ~ ~ ~ c e N S [ M F N F Y J \ P D f ~ ~ ~ ~ M Z O W L A N S M X C K T O J F Z N F Z R U U U Q I L i T ? R S Q A [ S Y W B S ] f m Y \ ~! !  ~ d N a O K T P R _ H Q 3 _ @ O [ P W N O U C Z W P Z I I F J K O ] M E M M V T a N H V X Q > R C P M O = W M X V T T K J Y Y H V Q D Z > _ Y J A G H H O J U U Z [ ~ ~ v 9 O C E K R Q \ B I E \ G @ B J k ~! !  d Y P T [ I R j ~! !O!  y b S e p ~!  ~ j K Y L A F C P R ] O U F Q N S ~ ~ ~ h E a _ A I O ^ N I L N L Z [ S H I F K H \ O @ W [ O P ] F Y H U Q O J Q G D > = i c { g ~ ~ ~ ~ W A Q ` I U [ T H F D M P W X D H S Y ; \ Q N D T f N P M B O U Q I [ O R K G Q G O V M V [ S D U ? D K W P R N J P c A G U E R W J R N [ T \ R S R b b M F G N G X q Y g R J O _ _ Z T K C X N S e Z I S w ~ m Z e M Q J A O X q ~ ~ p L \ ^ V ~! !  ~ e P N A U R G B X F V Q J E E R t } ] T V < T F Q P j O _ Y Q K L Z G L M A ] L L \ > R N : K H B I I G F I > H J A D H Z ~ ~ | w ~ ~ ` [ N B R _ T K J @ Z G J L L L ] [ N N I H C ? Q S ? K M Y B J [ P I E = O Y U P K V W S Y R [ T G L d = I ] S ` P P I ? R Y G L P I b = X J [ M ` Q B D Z D S O D Q O j u _ D M W Q K L F A P T S ] N M I ? S c S P I Q L D N U B ` ] ] T J _ \ x ~ ~ ~ ^ a ; B S D H T K I N E B L e U T ; Z W ; X i U a g _ A l w { m O C W O M R N a \ G J F K S R H < P R Z Z I T = E T A W o ~ ~ ~ ~ e d N I R B Q T [ L W W W X 7 J S U X b X P L O P ? O C V M F ^ B E V Q Y P F Z H O X M U > < [ W P I H ` ` X N V Q R A N N O ` T U D M S F S Z F G V Q [ I W N L T S ; [ ~! !  ~ h S A ` Y O G E T E K = ^ J Q H 9 R Q K Q G U N G M G Y ? T H H E H _ b z f K Q J ^ a V W b T 5 O Q X \ ? \ U F R e _ H ~ ~!  ~ i b w ~ ~ i e G F M \ ] X M G I O G U N a U J E V M Y K J S G D ^ [ d x ~ y ^ H Y I R M C M E V X S Q ? X T U C S T G F Y G P R @ U O ^ \ M g J E S W N E Z E P K G T P Z R E I M n Z M T R ` @ U N @ S \ L U P K Q \ 6 G N I O 8 M N T O H N D P ` ] p! "-"/!A z c N P T O Q ` R N I G Q O ? L S P S I = F P ^ [ U J _ K N M B E \ O B ^ J [ R T Y Q D C s Y I X L G P W F B Y D I [ Z ~!2!`!  { ^ ~ ~ ~ ~ Y h T Q G B H W M U L X M M T T T ` R O L N T V J V _ b P n ^ x d ` R R P N U ? X S L X N : S U U I M M N E U T A P _ J Z P Q _ K J C F U H X ] H < I ; Q c C I = F = L N F M R V Q D > P Y V S M a H V C P P Q [ [ O f H 7 [ N J W Z W X ~!U"~"~!~ ~ O M \ C G P j ? d O P P @ M L \ G \ S I L Y Z @ M P Y F K S < ; U X _ ] @ K V N Q Z k ` H B O K O _ b F L ] O V F d ~ ~!4!G ~ p V u ~ ~ } g ~ ~ m e N = Q T O O K H K H N T V H S L [ M I Z Z K > X J \ R P G K Y N P > Q D N G M : \ E J Z R B O 0 I S N L P > L P H P I I O Y Q Q > ] ` N O f Q T S Y V P R Q P R I F ; O U D W M ? ] T V B J U = K k a u q M M K R Z T A Z J E I d! !~" !' { U P a H ] [ Z r g d O X T R L W U Y S P R W I P ] I M V P H F G Q x ~ q d L V Z U N @ @ S J Y I V N G ; J S < H M x ~! !  ~ ~ c I F S V b j ~!  ~ k V J N a D 7 U O R @ Q X L J O Q Y Q N T W U Y c W A ] W O S O K O \ U N L I [ W W [ O O G P I U V C R G = N N U L a T A L V X O ] S I 6 Z F N S M H D > L H W ] U E V I N X K a Y E O K W U X H S ~ ~!  ~ u I T L e G M 6 = O @ Z ~!~" !  ~ = K N Q L [ x ~ ~ w \ > _ O E J W L U A C @ V B X E A N ; R X V i ~ ~ ~ Q ? [ W O [ E H L N I R \ G A F D A C Z G m ~!  ~ w z E T S M L ^ V ~ ~ u Y J Q < H K : N T E L M K O f V Y N ^ N U Q B > X H T L Q U T Q E I F W V N N M K ] Q G R ? G I P L ] P L U O W K L J I G A K [ K Z K c P Y Q = I M P P J R O N Y T N g M K L b W E _ B K P H G V ~ ~! !  ~ r N B O ] N J W F P H b ~!~" !} ~ N I K P I D ~ ~!  ~ q R R A S V X W M : Y N M B \ R S R K Z G E [ ~ ~ ~ W F 8 R S V ? g U D T S P M G \ R M ] = : b ~ ~ ~ M Y 7 _ O B O Z V d S ` ] > V = ? D G I U c I j ` h ~ ~ T l X P Q V E 8 J A S K G F G I G S P Q R V I ? _ B Y U U O K Q \ Z \ ] K J B P N ] H ^ K g D H ? < S H B T R F \ ] P ] J a U S Y d U { { ^ H Q R E > U R A V S t ~ ~!  ~ ~ f S I K X G Z L C P F N ~!S!c!  ~ c M S V U \ ~ ~ ~ ~ c M K X Y I Y A O S J f H R L I Z W D K N H ^ q o Y ] > < Q ? I K ] T P U ? T < : X Z T [ [ f R T d m Q V S : V M \ b X Y ` > ] E ? _ ? F G T M a L V L ~ ~ ~ r P G M O G K T M I A W Z O @ Q ` R O K Z L Z T W P J O W X B a _ Z 3 I B Q \ S Q S A E W L [ M L N : A G X T P ^ C H H F b U E E D v!  ~ ~ 3 A H Z C E O L U { ~!  ~ ~ ~ d V M I W D X R R P k U Y a | ~ ~ \ M Q E N X J ` v k G W O [ V J N M M G ] A C V _ N P D K R F \ ] K \ ^ ` X a E N J P U L O b O F K V X Y E O Z X H : N d P Z I N T : T T G U S V ] a R R U C J L U P D J a J ~ ~ ~ ~ U J J A H D a 8 B R T P P V Q X O W I 8 A C S ^ P K I Y C F U I E N V Z c F J R b J A J M F G X W V B V H V S Q K W ^ _ E P S P [ ~! !  ~ _ K P G < U S R I ~! !  ~ ] e L _ H P ] 8 I N O M J W X \ L ] E W J S R E G L N D X A J I D O > W Q A P S \ J P X O X L F Y I W c I @ W W G B K M I V F F H K J Q Z X C [ ] V O L S M M H N _ U N ^ Q a V L L J u ~ ~ \ T G K G N g Q B I E \ k } ~ _ R M Q H ? W L Y G > O E P > R Y K ; > P K B U @ X R S O Z 1 : B ] Y H F M L P K K G _ Q R E _ ^ K 9 < b ; Q U > S F U I K b U O X ~!  ~ ~ M K T S = M S K [ ~! !  ~ d b L H G > N Q D N I C J H ] V e ~ a W E P P Q D J @ R C L O ` Z U P L = P Z T R J N \ R N V J ` E L R H Z N F S N N f A ] V P D X c V e ^ | T ] Q J R P I M @ Y N W R H ` = O S T [ ~!+!? ~ n Q ; ^ [ s i a ; = F ] U \ S T > 5 T ? I Z Z > L O E R O L ? B M K O M W X U X _ Q : V L c P Z V D B _ J < ] K K I R W Q W S O W N P V s L X \ R N F A \ O R _ n h u ] D M P S R U G W V g ~ ~ u L H \ J K M U X R [ V a W H T a ~! !  } O P O L h T O X @ ^ J _ V R O H K P O Z C ? ] V I T L S ^ K Z M U I J M L L Q O O N O E X N j H ~! !  ~ Q R M L ` D L [ H L U W R R N R J a X ~!m!|!  q N - Z ~ ~ ~ l _ I R V Y V R G a B P N N b N R W G G U R M M R : N P J J I M G , N O V H X 7 M N F H Y X C V M G H @ I ^ @ ? L ` N U H R P e Q H ^ ` < U U E A T \ @ T R O K P O T X < P @ T X c W Q 0 _ K ] G ^ P V @ O N N ] w! !~!K ~ c Q V g B L I K Q L \ : J B V S R P U K R Q S Y N J N E T S I C V F G < J B S Q X F < S ? 8 9 x ~!-!f ~ k T b L A K N D H [ e K > a H U P E c ~! !  ~ v \ D h v ~ ~ ~ I < H N \ W b H [ E : : B c S R N a ] H U < L R J G Q G B P S P S ] B G D ? N Q V M U H L L P E Q R Q W E ] O J W ? W H N O T P M P R X O V M D T O U > J T ] S F N I ^ V ` Z o U _ Q U 2 J E V < Y J ? X V O J u! !~!) ~ O e S L G V R T R H U E L B a Z L V B ^ K M X Q ] R T A U ^ L < G Z N T I H @ L M G G H K : Y h ~! !  ~ ] T O M N J I F N Y J M W J g J 0 K R ] ~ ~ _ F H ` \ c ~ ~ ~ Y d ` N L Y C W E J I R E b D ? E F K N O Z X K W H E N U A X S Q U O L < Q R R @ \ N R U B G V T < Q U K ` L N X Y b @ A A S Y b H ^ G H > E [ R G L ^ B ? > ] = T ? S Y e D H W L @ M P P W S Q A Q M = X L [ s ~ ~ ~ w M ` M ] R N M F E S N a E P K H [ R G R @ T ; V Z H Y S P \ S S Z V F E S 6 A F V \ A J i V