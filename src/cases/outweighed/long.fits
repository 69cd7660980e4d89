SIMPLE  =                    T                                                  BITPIX  =                   16                                                  NAXIS   =                    2                                                  NAXIS1  =                   96                                                  NAXIS2  =                   72                                                  EXPTIME =                  240                                                  DATE-OBS= '2027-01-06T21:01:05'                                                 END                                                                                                                                                                                                                                                                                                                                                                                                                                                                                                                                                                                                                                                                                                                                                                                                                                                                                                                                                                                                                                                                                                                                                                                                                                                                                                                                                                                                                                                                                                                                                                                                                                                                                                                                                                                                                                                                                                                                                                                                                                                                                                                                                                                                                                                                                                                                                                                                              G ^ S ` I W R O T I U D U N S ^ R R T V D Q A ` ? B B W R = L ` I A A a Z O S ` @ U M ] N S P I M W V V L Z W X e [ ^ C Q Y ? P I Y X e O T U U T G E R U P S I S a b ] M G 7 W M V B O X T E L W P c 9 E P ; V H Q U I P Y R > A L Y P e K F ] R b \ Q ? @ G F J N 1 ` B W X U J C T W L Y L T P ] S D B I [ E O W H H [ > B M D P K O R C K R U M M S K W D U U P G I K G 0 J P P J P R Z K X R = P M P = Z M a M e Q I E H 5 V K 2 ` > Q X P N A [ N N V ] Z H I O A g T F k S O O W Z Q ^ T f X l A M P M D Y ` O U [ L ` Q S 5 E R g S P Y Y B D a O C ? J M G R H S U L ` H _ K N < G H Q R l Z L V \ ? G X I L J C M I a J N R Z V N C E U ] V Y E K Q L = N P Q L O R M L M Y H L A b M U > J Z I V D ^ 9 ^ O @ J X Y Q U C ^ K F T M \ D h A O V Z D O O Q P N L Q ; X W I N c O O G C Q L Q ; J V S Q H P R G P > S H ] U Q F L O S ^ I X H l S S K H P j O J G P S > Y F e \ B c N D H O ; B I O B T d P T K N J G S Q B O R I N D R V R F N U M e Q W U = Q M H U P I Q E Z c I H ] L G S d W R F P F V T K \ P X U R K N N ` H T Y C N K R K H @ X C Q A K ^ K V U L L < W Y [ _ P G T M N D N ^ \ P D M A H D 7 Q 6 X I P Z O = X T : ? O K H T K [ 7 E L R O G M W T Z E ? ^ d U F B Q X H V K X X A \ T K P M b l T L _ E \ R [ N X H G C I P > R J 9 M D L Z I S d V X ^ W Y Z ` 8 H d H W L P H S O U W Y N K T U E ; V \ V 6 W B H R T P S H a J Z J _ U O G Y X V I T P O H K I : 9 ? Y I K T Z T I ? S R ] E B I J S ^ T 8 ^ H ? S ] L 8 ? O S I K O T I G W > U Y ] N a < J ] Q M X G D I ? L E > O ] ; J G X B V P K X L F H A 9 A Y O O P N L Z C @ I N C R B @ ] < [ B E > N N Z V \ J Q I G C W d U S ^ ` Q Y X W J N K L R G N U P A R Q _ ] c C [ ] S K ^ i I ? Z N e J Q J f R I J N X H R R E R H S ] M [ B I S N O J > A N O L Y T M L S > I Z V G O Q U J P D W U F N L N H L [ @ T I p ~ ~ ~ ~ z o J L ^ I G U B K F Q G @ S G M E J S S S \ F i L Y Z I T N D F I e ` [ B B R U V C H I E ^ K J I P Q M \ e P : H S ^ < R < e N V > S O [ I G A P S L K C W A E V M C H Z Y . W q m ~!o">"~",!` ~ _ ^ R G O I U O X q Y I V G M G F ` X P H J X E Z c Y < I M A N I F A V F 2 J G L E [ C S R Y D Q P R Y J c ^ T V T F H O [ G K i T L Z W S K d F B U R I V Q G F O E R > U R h ~" $I'~) 'z$["  ~ l A X J 6 O S \ K F G _ U V H A M X = S O Q S V H C J K T Y Z I V _ > g K R O J F I 5 T ] U L U [ Q P T G J U \ P R D I R Z K Q L H F V K S W [ \ K G R ` H B Q a K V H L i ~!t$?+ 2 7 3 *~$|!~ ~ ^ T H V Z \ O K _ M W U = \ D L M P @ P K V K R Y J \ J 9 G O M U V A \ P [ O H O U [ _ N K W L T T \ K ^ N _ P B Q < 3 I Z a G Z Z V @ G S O Q Z J X X O 9 F R I C B C [ ~"g'g2x@aG @~2J'~"= ~ F J Q P G T E L L T = M R J O M P L T X N K N [ H T _ l e > b B [ U W Q N X L T @ A D F I Y ] Z P = X M R ^ J B D Z U W C D P [ V L Q O V J E G P T P a V Q F S ` M M O \ ~"~) 7 F O G~6~) "~ ~ ^ R H K ; R @ ] T O J N G ; O L W Y C ? K J c _ ~ ~! !  ~ u O @ R W R ; S P Q X P N W G V _ H @ B J V 9 F X I R N ] < O J G O [ O G j S P I ^ C M M R N c W S H X R O Y W ~"~'~2~@2Ge@ 2~( "I ~ O P : B @ T Q c > Z J H < Z R E Q M J R I F t! !~"~# "z!~!  o ] P a G V E D > J J R C F G E g S J K F ? i K G D K P V S L K J R O E V L S E ; H A M L : M P T H H N R O S ~!`$N*~2~7 3 *~$D!Q ~ ] F [ D R < h M K S G B _ = U Q Y L Q X H q! "%%C) *~(~%Q" !  ` H W A = Z ` V Z [ N I H E Y V S W O K J Z _ U R [ U M J T J U N Z V L o R J V N R \ V F X Z U ] T T T O N ^ ~" $~'[) 'i$ "  ~ f K a \ @ C J E D K F [ ; U M _ T C K Z F a ~!~%<- 5~:d5~,~%D!~ ~ P Y _ P G O E \ T L S _ X ? @ Q A K Z ] C [ V W N L S R N B I I I T C T P ^ I J M R _ [ = D T B W Q N D > b j ~!m"T"~"G!I ~ g H M I _ Y O F W H E 8 @ K L N S P I O L I U ~"~) 6 G5NZF~6 ) "~ ~ b [ f P C V W r ` I j N W K E O W T O M I M J G Y D F M N \ V S K W O K ^ X E a P G O Y J O S G I C M M T S b o ~ ~ ~ ~ ~ l N < \ O W P T E U X I R W O 9 G E ? G ` e E a! ##+ :~O W,N~; *~# !  R W Q K V W g K Q K ^ N Y 6 Q T G 7 S ^ L N W W C D f D M T H L @ O N M V Z D J ] K M Q F U U Q Y B D L N B O P h S P U J P P [ W ? Q d I O E = I D S V M Q R L F L N W ] ~"~) 6~F~O F[6 ) "~ ~ ] B X T H K U J J F I K T g O T H W D G B X S S Z C E V L E ^ K U J ] F D P M F S E _ R T O L H Y 7 A R J R a X H L M J > ; C O J \ N M ] O A [ < M D W = P K M C O E F J ~!~%%,~62:~6{- % !~ ~ P V Q R e S W K K A B S [ W a H P [ W J T Q X E J N J P ? L K O E L K J Y P F L S T X Y I U H J P Z M Q ? 8 N ` K S = W E Y K X V O L Y I ` T I W p Z L Q V T S O C Z M [ ]! "P%Q) *~(~% "5!  i V = A C K ` D V Q I G X Z Q [ O W R T < Z G Y > Q O I K @ S T ` \ Y Q C J T E L E W [ U ? L [ E I a J U ] U O R I S F c A _ T 4 H \ H D Z Z T A ] H O M L V P @ T Q F ^ P S o! !~"~#U"~!~!  } H [ H D V R N U O C L N I M \ ` J N S T P S M J F K T I N M P P K F K X M \ N N K M R J Y B M M Q ` X L ] 4 J C A U D P M ] T T E I U P N L S \ V ] O ^ G P < > K K B L G O A S k ~ ~!  ~ ~ [ U M W O F T T Q [ b _ G O a ; _ D O F 4 M K D = A P b ? G N T E K A 6 I T G P S p I T A W S V L N Z B L O J Q j G C K X 7 W K G = M T Q W N H U M _ [ A K _ B T @ V < G Z Z K W K I ] R W \ O F J L C H Q Q ; Z J R O X M W L Q N M P S V K D L U I = F Q X ? G 9 N P T c Q J Q V G D K L Q D K S V N G _ O L J 4 b _ C I N O P \ a W C P X R R G L G N V > P [ i H S K Q I T h I P S @ a W R O C T ? D S K b L N N O d J O S M X H \ U F ] Y \ Y H Y P S U K S K G M > L L D I Q T T c \ V Q ^ B D O R > P Y F Y Q Q R D Y _ ` J e S T b G ] P K S R V P O R ] J X ] V C H D 9 U M ; I Q E V M S Q N P K D O L Y @ _ D T G W R @ ] Q Z ^ P I T T J T D H [ J S F Q < K J B @ _ V L E X K Z S E P J H T ] S P R M I P Q N @ H O D C [ > ` [ C N Z F G @ \ S P N J H V X N E K Z ^ H 9 H X = M I S [ V R I Q D N J H G R H U D ; < ? a 8 O G a ^ I G R X M U H Q G Z I B ; Y X N X O > S V Q C ? Q Z H ? S V > N L P P P N ; J 6 G Q K G > O T N ; V O ] S B Q K F S W a J T L M H O [ A V K S J ] X M W O H _ 6 L Z _ U \ b Q V I S V S @ K J R J O O N K P a ] A F O e I R K Z J L R 5 C K Q M W N X P N K M O U E U R U [ H P F K V K Q P U U Z J U R O W H W R U N P X @ S P B W X M W N ? A L R D ? I S R U L ? G C N G G a H P W P Y ` B ? R T M M V W Q M W I B I F J q @ Q N I B J ? ^ V D R R U \ G L K B O c T C O I K A ? ? S I Z W X L [ P N 4 K > L G Q E F C P B S J U K ^ _ S U > Z B F F S S K Y P Q T b Q [ I J J [ K 8 N ` E T W T Y L P X Y P W R J ] C [ T L X ] P I B T G P N Z N e N M Y P T J @ P E M \ G C T U S ] Q ; M X : G W S K E W U T ^ R G ` N 5 U R T S N L K M K J K S Z J _ ` O L R c Z T < F Q C V J P C R R G K U [ H N c P c R U I Q @ B G c B X U [ J S A S Y S X T O W X U ` E > T K ? J N W W N P Q : I D O X X S J K ^ b D N S G ] B T @ L ` T U X M O [ S a C V _ G b Q @ W M P O + O G \ A H M O P X K \ [ Y _ H K f ^ W V H A G M R 4 J O T B M \ G O P Z Q 9 O C Q T : B = ; ? N > _ F S D U R X ^ A W K O W Q Y H A J E U H U F \ W M M ^ J K O U S L P G P R L M 8 G N J V Y D H R N H G J J @ X Z O B R N E L F _ B V [ C A K K Z L R C I U \ Z \ [ R R i D O U [ P S H [ X _ E L T M F A W Z S F P P T V L A N T C ] Z W Z K I P 9 B O L ` Q O O S F ^ @ Z V I P J C ^ W K ? @ J I p M ? Y L Q S C Q a I K Q [ V X \ W A 9 S T S [ @ L T T [ S Y = d \ U L J Z S K S _ Z K S T I ` I N G A T R F [ E H a O E R K H J > a Z N I D G X G a C S ? D T K D E D T ] D Y B Q M E > T N \ R E X L V A _ \ U E N M Z I T P W F K E V [ 9 O H T Q M V L W B Q 8 Z Q C G V J G J ? K R A Y ] L N N P Q V L I Z D I Q c W W I H N _ O M F 9 b R I Y G Q < T G E L Q I Y H Q N M L Y E O E J 6 b Z k \ M G U G J b - H M W P C T J ^ D K X L E N : N K H B U U Q X Z P T 4 J 9 W K G O U J S L O V [ Q U H R X U J F ? K V Q H O R Q C Z T \ X W Y T J F J L > f S D @ O Q R Z b h [ V K L B Y M Z Y G O U Q 8 W S Y K B W ` ^ \ Q P A _ Q a V G N P T 8 h I N J ^ E G O T K _ S Y Z H ] K P P [ = J S U B S Q _ W U @ S X V H U X K P [ @ I I U A N O \ N Z O H X C L ] Z ~ ~!  ~ ~ p @ \ E R J M _ W B R 7 X Z I \ Q T B b V Q Z [ O a U \ B Z F I H C m K T K M ] F [ 9 N N J W V R V X S Q j c d g c V H S b G ; H ; K ] M J Y O K X Y \ R Z F J ; D Y = S [ ] P @ d! !~"R"~"~!}!  i ] D L O T M X H L S U W _ M Q c G A X B M W K [ K K ; W < Q E J M V Z ] H X I O N a H K C G W R @ t M ~ ~ ~ ~ ~ q f W d S G H [ I U S \ K H D M D U K I Q Z Z D D R E L N U p ~")% ( * (D$~"6 ~ d [ G _ K K F L W f O X J U B Z H \ J I M O Q P J N P A L J I S < Y M T S Q W P L 2 \ @ U K _ A X _ ~!?" "e" !Q ~ e S I C L P 4 > [ J K Q G N [ c Y M V P K G M O S W R \ ` ~!~% +~4y8^4 +~$~!~ ~ f L Q \ B W G S Y C V J V C U V A K R E L O T E S \ J E 9 X S I V F X N = M G W S ^ \ Q = F R b ~!~$ ' ( &~$ !~ ~ d S E ? X H A Z Z A T V N T g T N E @ J P P K T P O C S ~"~( 4 C~K Cp4D( "} ~ _ \ P U S G K L T V R T Y T Y H J F = L e J P A F I T ? U J X L C T > [ X Q I I N H Q T L K O s!M$ )~0~4O1 )~$ !P ~ G S X E P F I X I ] O I T V Z D Z M V ^ R H Y = Z S X ~# )~8%J~S4K 8y)~#  ~ a R Z K O L G ^ F L @ Y U P T O E Z F J 3 I = \ X X O M L Y U G > O \ A \ C U T M \ J G S T P ~" ' 0~> C = 1E&~"  ~ [ W Q F G O N E E W H I F V 6 B [ S W Q p @ \ S Z P a ~"b(q4~C~J Cj4~( "I ~ m F P [ D Y J H X N J R X ` D C J N R L \ O O N H K H A _ D _ S a _ L W N Z S L O V b S S \ ^ ~"~(]4-C J\B~4 '~"O ~ b D A J Y G I a A 6 J O N A W g L P 9 C @ P I K D M Y ~!~% +~498~4 , % !~ | \ \ a F P 6 < T E K c U Q N W Q P L 9 N [ O J Z T L F N 9 f P X W _ H I I A ] F N a K R V A W ~" &~0~<}C = 0~' "  ~ [ G T B S K a U ^ I J K Y P I V P K @ A W O ^ J Y Y P _ ~"I$~(T)~(~% "  ~ u Q E ^ Z a d O \ U F N K J Y U E X M Q R S Y H O U [ M M [ ` Q G W H P J \ _ ^ H N < S O Y V S ~!a$ ){1 3~07)~$ !K ~ R J C [ D T Q < I Y U Z \ I I Q D F O _ T > > 6 J D T P x ~!n"~# "j!` ~ u R Q V K V Z S Q Z [ = ^ \ M c [ K < c Q T N 9 D S D M C N ? V Y Q I a Z K [ W J N I T C g O T O s ~!~$ &~( ' $ "  ~ v : P d \ S D K K V V L ^ e [ X N U L Q O [ A S ] E K R D O V ~ ~ ~ ~ ~ e R O M M M O c N Y J = G ^ 9 G F ` I S S H J I G I I S S Q Y U S = D O R Y [ > c V 6 L L C Z I P Y h [ ~!Q" "=" !q ~ k \ [ \ G N G Z F E S J I N L b C J Q I J L \ U K = A V M 9 Y K Z ` d Z Q T B P X [ ? L I G Q E ^ V P Q [ X G a ; [ L H I [ V R E @ S R P Y J N Q M S B D L T : ^ H \ ` \ Q N G U b z ~ ~ ~ s k a @ L V C K ^ O B R I N I J Q U E [ H ? X I U W S m 1 c L Y B V _ B K G U V H = S V P F R O U B H R a W F L V Y R M G N Z a R X E S S V F 9 I d ? X S L 3 G K T T @ J T L J C R Y N U d S R ^ S X J U U V Q I U H A M _ E L \ F T Z @ a W M O Z Q Z X H N U J N L U Q Q X R Q V E A V E J V N U A R Y U I E C Y R G L W Q I [ R U T E V M C I E P A @ O @ V P X L I L X B Q I a L O W W G F J _ K N H e P R _ C 8 Y P I M L G Q K F Y _ 8 N R L Y N Q A F M ` H L O L F W d K T Z 5 H N V @ J P S L P S H E P C M P J K = = S S W Q F H W a Q O D T J L 8 6 C G P Y K E T T [ > \ U ] ` I D R U K N L X N Y V O L S H R Y F F ? M T Z F F U X C T V Z p L K V E M ^ M V H C [ X A ? J E @ J L ? M K J P Z M F K T K c X S A P U S J < _ Y T C T U L L T G M W O U P U ` Y F U G G S [ E R S H M R G R Q b J V Z Z S b P J \ L Z I ^ M F Q I a I I M S O V \ E O B ` Z I G K I C d P k W Q Q Q N R J E U M O \ F R K K T @ N 6 Y K Y H P [ T K [ J P P N D O T > M B N J b _ ] [ R M O Q Q U L I P D S I a \ T U ; M R \ ] V I C P W ? M T K D b M I O 8 = O V @ T = H U K X K I K Y C M 7 Z V Q J [ _ U A M Q P ^ W R M Q C ` V R Y R g T J S S Q Q Q H e T 7 U ; E P H E G U g J K B E M F : S ? K M K ^ J M @ W K T U K P H Q J V U T K K J I e X Y U Z C > S T I V M N M L Y _ Z P F Y Q L D P ] K B A Y = [ Y T L ] X V B ? I ] M O : J F I V V Z e B C K G X ? N E N U V U P H I O F ; A _ M 9 L C T D > J I L T I C M O 8 L L @ [ D V Z _ S O R I G T \ ? K X H M ] M X T L I A M K C U B N I M E Q S V 8 J J B I D K U D L O E G C Q Z S W I M L V h _ P O T I O P ` K M S I K U _ O W G V 5 S C X M H e O Y Z K K L [ S H N U F L W ^ G I U R B ; O P E G D W U P R [ D : W a O R G R H P S K I Y U Y @ E M Q M K B D I Z G K N M ? ? J @ _ S P N R W O a P 4 M S Q O d R a N U L [ S A K Z N Z I S @ ] F W U D > L Z ] R O N [ N S Q G O F D M V R _ T N T N W ; ] V X S N W P W U ? T Z H O H O E ] Q J L W ^ N J S R H U O J S U X E G I G P M Q S A J [ T b _ W Y : N S Q ` N K J T < C E G ` I S K V C E @ J N \ V V \ W O ? T Q B ^ \ R ^ ` B U B P P O 8 P Y L C b e R I H V F ? = M R P U T O Q X N _ f N N Y N M D M D O T ? ? T P O J E H R I P Q E b R P T P ? Z Q Q P P Y a V Y H J N G G Q K 9 I : < E Q N 8 N E Q ? W R O L X L L U G D S J M R G \ R I N P J S H ^ Z @ I U E @ \ V X A H O C V L O L I L P J J a W A H _ J N S ] [ < < D H W K @ A L X \ [ H R U P W W W M I E V X G R R X F U g ] M F J S J E A D M ; F R S W ] X ? H G E X F H N M I B D E F P V _ C P P X > c J J E S U P [ X P B P L 4 H E ? G Q B Z _ X Y G U ` P T J b H A a L E L A W ? Z N R K G Y O F Y I h L V L g O G L O U V E C ] T V J V C X P W M M T P K J ^ K Y W > [ C N C Y N b X M L U C H W M P Y Q O H E J ` L Q ^ X \ Z M ` X V K I < K b M ^ D K Y U O X K I D U P R S G W I A \ ` Q J G G A M H V B B e G L J E D Y V S M L F R W Y H H ; Q Y L 8 = I Z N N @ S Y E C W Q F N X ; B A U K W a > T H H R E < D M a W O B M < N P N [ W P K H O _ T B W 8 U N S D R X G / X B f K N M X O U C ^ Z V S ^ O U J D I P Q A _ H Z Q P W J O F ; 8 F c Z N W [ ^ Z T D N ] R R S D G [ X N ] B R M Q M O H I 2 O N Y M [ S V R N U X Y F U L E 5 E J R I H S N H J Q A \ E R Z L Q < O K \ E E T d R O P L Y f S M L A I Y L U U ] O S J Z S M O U N H ^ = W V B N ] P H V Q C R K < F M = K U G P @ > I P N L N _ > R J : B Q \ 5 P Z K L ^ X e b c C W M J h O P I W G P L c F Q Q F I I D M U S J F > ` F M S O C Y J L Q X S Q K U J L E J K T E W ` O N S P < E O H S I Y K Q = H \ ? \ L U K X N ? E L ] C K L @ P Y X R V [ a R O G A N V R = P L H Z C X S Q \ O X S V G W P K Z < G H = \ N M P K J L R K S H Z V T Z ` > ? b G S M S V V V O X Y M P V L S T N V S S N P ^ X M I E B Z A X P L Y K S S Y 3 Q H U N O Y R W I W A A G K U Z P K B R @ ` M V O D Z ? T O H I W U M O G R I T 7 A F M G L ? H D L Q J J Z V k D M F O \ X V ? h L Y F G R < A J K R U E I T O W F [ L R P ` B U E \ G S U T N L \ F B O R A E R W L O C W F N D Q V B H Q N O S K N V O @ ] X F @ M [ K f @ N G D N 9 I N P Q S ] D U E M G L N [ P Y Q B E R M U M [ G P X : M J Y C [ N ] C = M R J K > X L R ] N V @ O P U E Y B C J 7 c