SIMPLE  =                    T                                                  BITPIX  =                   16                                                  NAXIS   =                    2                                                  NAXIS1  =                   96                                                  NAXIS2  =                   72                                                  EXPTIME =                   60                                                  DATE-OBS= '2027-01-06T21:00:00'                                                 FILTER  =                  'L'                                                  END                                                                                                                                                                                                                                                                                                                                                                                                                                                                                                                                                                                                                                                                                                                                                                                                                                                                                                                                                                                                                                                                                                                                                                                                                                                                                                                                                                                                                                                                                                                                                                                                                                                                                                                                                                                                                                                                                                                                                                                                                                                                                                                                                                                                                                                                                                                              = S V T U G J N Q T P P ? V ` D U I M W \ R M J P D X \ M Q S O F S e ] M N J F W I G J S L P Z Q I Z Q M ^ V H Z ] H B F W Z Q G W J : 8 G C P O R O P Z > V : U K R m R A U O G ^ U Z K U C D W [ P P V F D O O I R T c W U U O R H T G [ B W R = V H L K D O P [ ^ X V K = N S R ^ > T e J V = \ O J F L H T X G S Y L ? _ B M g G [ G S U L V C U P B I ^ P J U R I Q T U Q < D L U F P I E ] O N J I R ? : ^ C H Y H C W H L X V M < T M ^ U X Z H K _ M T Y ] F k D U F U J F G L I K G U \ [ X Q b K = Z C T N H P N I G I X K a O O N Q h ; Y W M Q H M j W c R @ f W W O ^ D P K P W H B K M U L U J Y _ L J Q J O P S H O T V N K U ; [ F J Y @ ] U Z X C V W A A M C G N _ J S R E c D S N P G _ L R P ? B R E I Y H D M ] W B C e Z ? _ 9 O D ? ? ; ] C R I H X V P J Q f [ Q C F C ^ ^ D d B d P K C c N Y _ T L M O R P W < B Q j Y A L P P J C c O U a T S X L c W D Q Q O M X = B N Q U S Q E G C 1 Y [ T Q V J P \ V ] @ U _ J [ Z F Q K M L K K [ N Q J ` O N [ C P S Q M R O _ S W N V R G K J L K G M O C O G N K M D I G Q a Q S > S e Q C [ I U ^ K Q L H U S G W O G ; P R F [ [ 8 a N Z Q = B H U J b M I [ S E N R G Z Z W [ [ C B E X M D O F T T N I N A H Q W \ G b X P [ ] L O G F P K N ` ] I M P U G C K J T V S ] F T ; V K U E J N \ F V W O Q [ R Z E X 6 Y ^ P Z P O O I ] D < ^ P S G A Z N \ R T \ ^ P M R Q F R N T S Q Q T ^ V D 7 T J L W X Y P U U L S Z C J K M T W I ] K L E S N N ; @ R Z I A R W ` V H O M H P V P I M : C I K V Y Q J J C O O T D I W E M U ] M I S > I T @ h H N N I Y U [ b ] G [ T T W P P X \ M ] R N M T ] J M > ^ ] W Y R O X T Y C S N Z L C F L 7 T J 8 \ , N K Q ^ O L Z D O P V Q N O T O ` [ Q H E K V Z L > [ : K E Z ` R A Q P [ V W O Q F V J T > C N L C @ L E V b Q U ] J C I N F [ ` P K ` S H [ X E L H W X U > V [ 7 M P b [ P ? D f T [ Z Y T X L Q K V Y [ H ` X Z L O R W H P F X M K T Y Y N _ G F V P Q J d P ` C > A V X T P [ L R B X \ H L U M 8 \ M ` U Y ] [ L \ @ E @ Q V X _ O B O V Q N a R S N W K V [ P X E ? O X d T N X X C Q b I h b M < H I S H M O V W K B T Q A _ P b X : R G V O D J J I _ T ; P B X R C E X O Y X ? 8 ` X G O @ U R K T J u | ~ ~ a Z G X D N M > ^ Z Y c M D E C M N J c H P X ^ _ _ > P X Z M R R Q G Y b Q l _ Q [ R P F U \ ? Z Q B O 9 I Y E T @ E O T [ W h S Z 5 > C Z D I I G C Z O H K I [ S X I T ? \ P B L P b ~!\" !s ~ f V U M Q Z g S V O R K X N b H C J P M C P J N C T ` D K O Y [ K Z \ q ~ ~ ~ u R H V G P \ O L L K A [ [ M i G S V I X L B R c L [ \ G A J Q V G B Q U E X 9 I P 7 X G Y Z Q V _ M ~!V# #~# !z ~ b @ Q G U b O @ U O F Q G N S U N U X b > ^ H S Z h W V V L S L _ v! !~" !~!  r a E V I U J I K V V G Q R T [ L L ? P B P P P [ J G N ^ H d S W J I P M S Y R A O ] U R E U b > O ~!~$ % $ !~ ~ N 8 Q P H Y a G R V R M \ V D P K G M c Z I T S P N P \ E L I V ] ~!~#~$~#~!~ ~ ` D R R C Q S Q K H L ^ D H E N B U M k K J Q D G Y H N M K B T _ T N P W B T R W G J R P M F V R ~!V# $ #(!w ~ R ] @ I M M G \ R ] Z T K V B K H J R P J O M P P X \ L ] 9 K V [ ~"U$~& $~"3 ~ a S K O ] \ P S K Y X M M D E T X m Q O W M k Z V V S V R I ? I @ Q I V S I P ^ [ J O S U L D W U W ~!W!~!e ~ ~ L O < J S G O Y N G Q W 8 U O \ R X V F J N S L H [ B U Q G N ^ \ ~!~#|$~#~!~ ~ W [ G D W T ` P ] K 4 L b [ M S J C A J R V ~!  ~ ~ ^ Y R C A \ @ B B Z Q W K I K E X Q _ J Q S Z T ~ ~ ~ ~ h ` M Q N K W P 4 I R F U I U > K V B G J ` N X [ T R M D K = K Q 0 O `! !~" !~!  y W O S H E Q O T M ? Q P J R K U P R S Q r! ")# " !  x ] U J A U J V a < O V T N : E S B \ L ^ P Q D V T g 8 P l K O R = L [ V D U L F F X A M O @ I F [ _ L E M R R C O d U L V I b j ~ ~ ~ x W a F b Y S H A G Y @ H G I F O : Q I ` J ~" $~&?$l"  ~ U S Q C h K R \ B Q C U E ] P J [ A T \ F W K I V N R J H f \ D Q I I P b Z O I P K D b S T D L M m M K P V H L N M P V T \ Z H Z ` Z S Z ^ ] D K Q J O 9 O M 8 C O S T Q N J L y ~"~& ( & "~!  T D S H M N U W N S O Y G R g ] \ V T \ e U D L O R Y R I \ N M X W I D = @ S Y Q @ ^ S T V J X L L Q P W F I G U K B Z g L R H T W Z W N I \ Y [ V N J C U D A > C W f P R a f \ ~" $~& $~"  ~ N Y < C T K > H I H \ D P @ R L Y N I T Z Y X Q Z M P 7 W L N U [ R Q P \ I i ^ M 9 P E M C b D J G Q C I G G A L @ X P X S ; T O ? _ ^ N F H O Q S T U Z H S J N I N < ] R D Z U {! "2"~" !  r O T M \ P X ] I N W N X H 0 V T T V X 2 U M C S N V ] M N I O F W V L Q @ Y C F ? L F Y N V _ R N 9 N I ` f D V R G P S K G K X E S S K ^ d N G M A Q O Q ^ J U T P V M V I S F K i { ~!  ~ ~ n P H K W O X T S \ K U \ _ O U Y W B J U T J Q [ M W E H ; K R X L [ < J _ Q @ N [ M P L R S R J J B L R @ W ^ Q L I P N N G S N [ c L Q G C U ] J A E Q J X K J L T T V I F U M A F P Y [ c M Q K W P M K Y @ A V L F Q @ V 5 H ] R W @ @ Z M N ] H W S K G F D E C K d P _ E S K P Z H M P ] U C R N P Z c R F Y a Z R R H c K X L S V ` O C I \ L [ O S K B K Y G A b S D Z U C \ ? < > N H M A P Q Y C D j L ^ @ V O O N H Q V K G F c O V A T Z J K W ? = O K O U X L I C ? C Y I I E E L K Z Q P W K B N I R V T N T R K O Z M C V K C @ H U Q L ] Q K ] S E W \ S R V _ M 4 C S X V S H J H E [ Y R H L G G L G G W K Q Y H F W O F P D N k C R C R R [ J e D V H T P g L V A P ^ G @ @ O ; O E N 7 M I H I Z K L U ^ E N Z A c U F N @ V = P P h N = < ] I O ^ V P [ H J [ K T Y Y X L V K F S K R 9 e L I G N f S J R L \ G U H F E S N N S M K [ U X U K K E C P I C R A S T @ P L U G D V @ R S O f G S W Z A J \ = L Q H Q M S L Z N Z M \ S Z P W C 5 M \ X D L K N Y ] S Q ? I I P N W N P [ W Q I G P S ^ Q M V G U U Y U L V M H F H ; Q G D ` Z e G = 8 O I K E J N K M Y M > @ c J F \ R ] @ B P d H M = Q b T ] H G L S Q J @ [ H Y M D ? V W H V T R J ; X R L B K G L R I g D N ] T < O O V f Z G N C K H G V J \ G G E R M ] V P H 0 D < M A H K S H U L X L N ^ O P \ I X E R Y : S E R I H M X Y L F I [ Y W J G T Q U 8 H _ G R Y S V b a U M E i V Q D P K S M L V R M M e V 5 P F I P H Q S S N O J < B P G P M M G E Q S T J P M E L D J S L a ` M > @ I \ L [ S m S D Q < G F Y V G V T Q O \ Y L ; S @ L ? P V O T H ^ R X F U \ M G Y E _ Q 7 ] T \ O S L B S K [ M Q 9 L R > P _ ] P e \ O K j S R A ^ B R L P J \ L G ? 7 T d J ? K 7 M S Y D : S 8 N F V > P R Q S Q E J 9 X Y = U M N T _ U ^ [ ] < : L E \ P F M X V E \ P B 6 G P = a B J F T L E E O I @ \ W J J L K H W R c K M B H T ; G ^ W S I L g Q U N X I F B N U L U E J G T M P J Z N ` Y M X K i P C ? b [ R a N J c V Y N ` I D L _ D \ E \ I V W Z Y H H S K d \ I > J T V \ K K M U ` Q U V Q N X C F I A K L K F D W L L Y @ E N K B X > = M g f > N Q Y 8 L Q V J P U V R G G K W H H M H 9 ? W f C A S H I O G N c P ; G F O p S W A V F T J R T N Q R Y L D @ J : ] W a \ C X @ K V E 9 N B B [ K O U C U F E V I F V K ? Q S C E H M N A Y J [ R U Q M A ] _ G ^ J Y C < S I T a _ S M U E V Z S E P D H Q T Q K O H I P U d = V H R V F ] E O ? C A Q K d \ F P H A V Z O H ^ I Q P Q O Y F O H ` M G Y ` W P O K P S P H M O C Z K D ` k M [ H W I @ F M > R ? @ G N R Q U J V I U G P L L P P N e ? > c O X R R C \ E \ D N X L A X L P R F X R T N D P B J M D 8 K G \ V 6 V D U Q K Y M 9 S c F P [ U Z N E ] [ L d ` F R S U B X E T F T J b G I K < h V O U F M H E 5 C D P T Q Q P E ; J L H F P ] P Y d @ V J T V W M L ; V F E O N P E P W O @ C g [ R P R M R S < _ X [ Q Q H W f S B I X [ R P Q @ P P V = U I K M L H > Q W ^ N P V A \ M I U H = M _ S G X E ^ I L X A J E _ J \ Y M L V J S O R B d X W L W a G < O G T V S D ; N D M _ E Y R ` _ N U C L ^ J V F S J K \ 8 G A I U D 4 c S Y _ M P W C K ] = B M R V Z ; b Q O ? S a G O H R N N H h T O 4 U G V L V N U Q F G S ? = ] G R W H X O O \ G L K @ O e N < H Y ` N > d P ` R N Q P N R ^ M Y T S H ^ E J W T > F Q ? @ E T [ S M S M S ] Y L T F [ O Y A Q W D S a < O I W * F L S P [ L D V R W T L A P ^ K h Z O V b E \ H a Z > T M \ L G \ N 5 E J P A P J S B I W Y V F N W B I P D P a O O K L P I R U J V L P S V M ^ U @ C L K Y X L G U K J G S O R V S < i L h R S O K Z V \ G I ` P O D V K \ ? P B O Z T J S Z G M Q Y D h K W I C N V P G U ] S K Y [ B I K \ H [ T X J C A J Y b I 7 F X g X C ^ I N C W R I B c M L ] Q O [ U ^ H O E Q R R K B D c ~ ~ ~ Z c U C B Z V U D R O K W M V A K I ^ I H N T R Q \ ? J ^ K P ? ] ? Q Y E = O F P S @ J J J A R = S ] T S A U ^ @ V < E a g U T N X M D W R Z P R K L J O M ^ N X U U ? R P F U U S W }! "7"~" !2 ~ f I L Y E L P [ Y [ J R W H K J X T E G H G Z T P J D I ] M P J O L ; 6 \ L N P [ T @ [ N P V H L S N X P b R E Y U B C T Q > U U \ Q K Q Q 6 [ 6 M G W Z b O = T R b X ^ U O c k! #~(A+L) #~!  g b B M Z C B X D W N V A J U ; L W * U N Y m Q F Y A R ? T ] d F V E E _ X ; L \ P W L P b _ P K N O E ] N I P Q C F H B Q A 7 P Y V b T E C \ S O S P A F ^ ? T H I A ] < H B ~"#(~4 ; 3~) "  ~ V V M R Z T ? T Z W O ^ T Z H Y L R [ M F N F V H [ P D b d \ 6 ; 8 W O W M B R g | ~ p ^ X P J F Z N F Z R U U U Q I L i T ? R S Q A [ S Y W B Q S O R K O O [ O K W M a P P ~"~+;; CK:~*~#  ~ S W I S M O U C Z W P Z I I F J K O ] M E M M V T a N H V X Q > R C P M O = Y ` ~!+!o!& ~ ] [ Y H V Q D Z > _ Y J A G H H O J U U X L V Z Y 3 N C E K R Q \ B I E \ G @ A H [ ~"8(~3}:~4 (~"G ~ U Z K > M P \ _ S ] F D F K V I X L A F C P R ] O U F Q K @ R B M W C a _ B O ~!8"B# ";!  z ` \ S H I F K H \ O @ W [ O P ] F Y H V R P K S H D > < b S e R W K I e I @ P ` J n!(#~(F+ (2#~!  q Z C H S Y ; \ Q N D T f N P M B O U Q I [ O R K G Q G O V M V [ S D U ? D K _ ~!l# #~# !~ } O V E R W J R N [ T \ R S R b b M F G N H Z u \ h R J O _ _ Z T K C X N S e Z I K Z ~! " # "%!  v F O R Q [ ] F C [ ] L [ S P R M M N A U R G B X F V Q J E D M _ _ L O V < S E T ~!M"D# "Q!  w R Z G L M A ] L L \ > R N : K H B I J K V q r p [ E D F M Y M M R P O C T M B R _ U Q c x ~ ~ b R M L ] [ N N I H C ? Q S ? K M Y B J [ P I E = O Y U P K V W S Y R [ T G L d = K r ~!<!g!  ~ Q T Y G L P I b = X J [ M ` Q B D Z D T X k ~ ~ ~ ~ Z B M W Q K L F A P T S ] N M H 9 H [ T U M S L D N T > T O W S J _ U Q V L Z N _ ; B S D H T K I N E B L e T R 8 X W ; W ` @ F Z o j ~ ~ o d M B W O M R N a \ G J F K S R H < Q T g ~ ~!  ~ { b B T X M H R j V W H H R B Q T [ L W W W Y 7 J S U X b X P L O P ? O C V M F ^ B E V Q Y P F Z H O X M U > < [ W P I H ` ` X N V T X I T P O ` T U D M S F S Z F G V Q [ I W N L U \ _ ~ ~ ~ u J T P A ` Y O G E T E K = ^ J P G 8 Q Q K Q G U N G M G X > S G H E G T F V S F Q J ^ a V W b T 5 O Q X \ ? \ U F R e ^ B n < Q H U W L N J B \ D C K [ ] X M G I O G U N a U J E W Q k t ~ } X H _ X S B A D M E W H R M C M E V X S Q ? X T U C S T G F Y G P R @ U O ^ \ M g J E S W N E Z E P K G T P Z R E I M n Z M T R ` @ U N @ S \ L U P K Q \ 6 G N H N 8 M N T O H N D P a ^ X H b H I C ] N P T O Q ` R N H G Q O ? L S P S I = F P ^ [ U J _ K N M B E \ M = Y H Z R T Y Q D C s Y I X L G P W F B Y D H X J F V O T S N P @ J M J W > B C A H W M U L X M M T T T ` R O L O U W K V _ a K Z C d _ ` Q Q P N U ? X S L X N : S U U I M M N E U T A P _ J Z P Q _ K J C F U H X ] H < I ; Q c C I = F = L N F M R V Q D > P Y V S M a H V C O O L S S L e H 7 [ N J W Z W T U Z Z K \ N H M \ C G P i = a N O P @ M L \ G \ S I L Y Z @ M P Y F K S < ; R N Q U > K V N Q Z k ` H B O K O _ b F L ] O V D W ^ I W O G M L P V H W P _ Q < U L = Q T O O K H K H N T V H S L [ M I Z Z K > W H X P O G K Y N P > Q D N G M : \ E J Z R B O 0 I S N L P > L P H P I I O Y Q Q > ] ` N O f Q T S Y V P R Q P R I F ; O U D W M ? ] T V B J U < H ` H I J > J K R Z T A Z J E F H K F L J I P P a H ] Z T ` R X L X T R L W U Y S P R W I P ] I M V P H F E C K I N [ K V Z U N @ @ S J Y I V N G ; J S < H H W O G Y H ^ U E > ? B U P ] b a T T I N a D 7 U O R @ Q X K I N Q X Q N T W U Y c W @ \ W O S O K O \ U N L I [ W W [ O O G P I U V C R G = N N U L a T A L V X O ] S I 6 Z F N S M H D > L H W ] U E V I N X K a Y E O K W U X F F Z S s X P C S L e G M 6 = O > H K X T E T 8 J N Q K V ^ I g K Q = _ O E J W L U A C @ V B X E A N ; R X R L X G L @ = [ W O [ E H L N I R \ G A F D A C Z B H Q O Q M l C T R J I Z G T B D J I Q < H K : N T E L L J K ] M U M ^ N U Q B > X H T L Q U T Q E I F W V N N M K ] Q G R ? G I P L ] P L U O W K L J I G A K [ K Z K c P Y Q = I M P P J R O N Y T M b J J L b W E _ B K P H F N ] E L ` Z M G B O ] N J W F P G P F K J a [ G I K P I = U P G T \ P R A S V X W M : Y N M B \ R S R K Z G B C D G G H E 8 R S V ? g U D T S P M G \ R M ] < 7 N Q T P ? V 7 _ O B O Y R U > Q Y > V = ? D G I U c I i \ S ` U B h X P Q V E 8 J A S K G F G I G S P Q R V I ? _ B Y U U O K Q \ Z \ ] K J B P N ] H ^ K g D H ? < S H B T R F \ ] P ] J a U S Y a H [ [ R F P R E > U R A T I W O C Q R L T P I K X G Z L C P E D N e G @ T ^ M S V U V \ W J J S K K X Y I Y A O S J f H R L I Z W D K N G T S J D W = < Q ? I K ] T P U ? T < : X Z T [ [ e M F P _ M V S : V M \ b X W \ < [ E > _ ? F G T M a L U C Z N Y G H F M O G K T M I A W Z O @ Q ` R O K Z L Z T W P J O W X B a _ Z 3 I B Q \ S Q S A E W L [ M L N : A G X T P ^ C H H F b U E D ; E c [ U , A H Z C E O K N S W [ b S ] V R L I W D X R R P k U V M A ] V O K Q E N X H S Q A 2 R N [ V J N M M G ] A C V _ N P D K R F \ \ I W W \ W a E N J P U L O b O F K V W Y E O Z X H : L b O Z H N T : T T G U R R S V N Q U C J K T O D J ` B a Q W _ M J J A H D a 8 B R T P P V Q X O W I 8 A C S ^ P K I Y C F U I E N V Z c F J R b J A J M F G X W V B V H V S Q K W ^ _ E P S N K < Q Q L Q J P G < U S Q < > X P J A \ J _ H P ] 8 I N O M J W X X C O = T J S R E G K L ? Q = I I D O > W Q A P S \ J P X O X L F Y I W c I @ V V G B K M I V F F H K J Q X S ? Y ] V O L S M M H N _ U N ^ Q a V L L D W I C = M G K F J ^ J ? H D W U N V K O M Q H ? W L Y G > O E P > R Y K ; > P K B U @ X R S O Z 1 : B ] Y H F M L P K K G _ Q R E _ ^ K 9 < b ; Q U > S F U I K b U N M I Y L N E J T S = M S J O P T J G U ` K H G > N Q D N I C J H \ P N V C L D P P Q D J @ Q C L O ` Z U P L = P Z T R J N \ R N V J ` E L R H Z N F S N N f A ] V P D X b S U > V E Y Q J R P I M @ Y N W R H ` = O S S K h S X 6 X O ; Y G I C P 9 = E Y L S O T > 5 T ? I Z Z > L O E R O L ? B M K O M W X U X _ Q : V L c P Z V D B _ J < ] K K I R W Q W S O W N P V s L X \ R N F A \ O Q [ \ D Q N B M P S R U G V Q O N X [ H H \ J K M U X R [ V a W H Q I ^ K [ M H P O L h T O X @ ^ J _ V R O H K P O Z C ? ] V I T L S ^ K Z M U I J M