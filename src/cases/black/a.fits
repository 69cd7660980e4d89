SIMPLE  =                    T                                                  BITPIX  =                   16                                                  NAXIS   =                    2                                                  NAXIS1  =                   96                                                  NAXIS2  =                   72                                                  EXPTIME =                   60                                                  DATE-OBS= '2027-01-06T21:00:00'                                                 END                                                                                                                                                                                                                                                                                                                                                                                                                                                                                                                                                                                                                                                                                                                                                                                                                                                                                                                                                                                                                                                                                                                                                                                                                                                                                                                                                                                                                                                                                                                                                                                                                                                                                                                                                                                                                                                                                                                                                                                                                                                                                                                                                                                                                                                                                                                                                                                                              H L U O V Q T K ? K [ _ I Q I X [ E U K W S O Y P T I H G J P O N S R ` O L Q J P I N M H Y K 7 X A O [ J O M c G E N A U ; O B K G F _ G M M A J A _ C M ` _ C ; P K O [ A Q D I P [ Q E S ] S H B 8 O L Y N J M K e S B N O R X C \ ] O ? ^ ^ W L M B Y Q Q S O M P V S G N g ^ Z U < ^ S P I < P C J L O D U L V T H h O @ T H M W < O U X _ P V P T U V N H F ` P E J L [ S > F V L [ R P A g S K > E S V P V Y C U W J A G ; K L O N ? s P K Q K M ^ V Z G [ P A Q K U W O K A V G E N D Y N W Q W B T S C V H J G d D D T W O N a V X 8 P R O M G L N S N H J K O I N P X M Z ^ R ` R ^ L Y U o T K R _ X R T N ` _ Z R L T J M ? X ? @ G J F B Z Q V S I W S [ Q Z T J = I > I T M J J ? F > W J U T \ U Q R T T G \ J Z O S < J D L R c K T J Z ^ Y D < C D I ] M I K a M X H F [ I c @ S V D R P M O T G S U F D G U D V B V E U = S X G R C I U F J I K Q R U P Y Q W ? L P 9 S W O W P Q N W G W V W @ P ; ; [ \ R \ M I V M B L 6 A A Q Q F ; \ L I H I G G O Q O M O ? O ^ Q Y C V T @ H Y U J C S F H L R Q ] e \ a R X O Y M ? ^ K M J ] K M D R > F Z X S D E < V A I G @ W _ ? [ L S C T U Q = G M C [ S Z P U L @ B U S @ K d ] ^ D > U O Q ` M Z = E = J ] D P D M M N H ` R U C ? ? N D X U Y R 6 M R C \ J > F _ N 9 K ] X W I O H M X Z E F U N C \ W I ^ L @ S G R N \ I I @ H Q S ^ _ G K I @ U T X ` [ Q ] G \ H A K Z K F P H U I N B P Y Y = M Q N J Q G S ? ] J C C ] E O N E E L V W S > L Y L N R N D Y S J O T H B V O H O F V [ B b K J I R D E E P R V ^ ? H O Y A \ I ; J J _ S H Y O < N Q K f Z A ? Z K O V ? S l L Y N N B d O J I C R M T ^ U T ? M E ? D Z L T B V H J h ` K V Z V H P [ Z H H V R C Q P X F Y N L P Q T L J o V ? G N J B b N X U 8 Y @ B K Z V S ^ M E T M Q U T I F V J P W L [ M Y S I X d ~ i P b ^ F Q M H M L j B U Q V G U H J 5 W Q T Q ` O U J R I U g 5 H B R W G K @ m W M G A T E U [ N B [ Z I R W N R \ ] H g P ? O ^ Z I ] E R G H Y N Y A V O J L V W L N Y > T M N U U \ { ~ ~ ~ ~ O @ Q D M S ] Y L U N < Y N T [ N Q Y D ] A H A D [ Y T F D E L J S d _ g g o W B [ \ T Z B S \ F P F I S J Q \ g C [ P S H N ^ N P Q S M T W P V R Q J ^ J N D K C K = I I a J c { ~!!" " " !% ~ ^ Z W = b T = R > T T G D I H Z Z _ A D K O [ I M > V W M ] > V W ~ ~! ! !  ~ ~ \ P H I Q V X a C O V R ` E O R 4 I = ] O M I C V a _ e \ U I c W P W J C P I _ f 8 K P W S P a ~!?"r$<% $c"~!6 ~ L E X P T [ U H T _ G C P Z U Y O Z ? R G O C R G E M J \ O X l ~!M"D"~"7!t ~ s g R a > 5 V E Q M c J G J B I O P F C _ N H X X H < T Q I O M T E Q T N g F U X [ M _ N ; G Y ~!~$M' (r':$ !~ ~ \ F H F a J 1 N W R L P L A V Z P W S ? B V Z 5 W R K S S P ` ~!a# % &e%N#-!} ~ [ O J N O U X E W Y A K ] P ? U N [ U G E D R g O Z T J N < ] J B d J P O Z L G N Z V _ J O o ~"@% (S*W(~% "8 ~ g T T ` [ I F A J A E F P I ? S V F S V X R R V F V J X N G n ~"S%P) *~) %D"Z ~ c M T Y E @ V B N J S N C U D W J M j U Z { u w d P F b K M L G Q ; h H N J ` T G O K I R W X ~" $>'~(~' $:"  ~ e N X P S S _ N M ] I J B X S M N O Q O ^ K 9 R C G V H : = f! "~& *P,t*~&@# !  a X S H W G V T Q S X N J D R O P G P u ~! !=!  ~ m U @ N ] H a B R 5 O F P Q P J O = ] S _ ] ~!1"|$[%]$J"~!G ~ Z R K P S Q L 2 I B [ N J O B J G a N O V Z U A L V E _ L P s! "I%W)5*~(~%z"D!  ~ e P ] g L O d H J P O i Y V [ I W t! !~# #8# !~ ~ | _ Q R K P N a I K N O O Q = U G M U K R N ~!7" ")" !< ~ < L N E @ _ > R ^ Q [ Z O d V R X D U V P R Q A @ D N W Q G V \ ~!a# % &g% # ![ ~ Z h I @ B A R ^ ] R R _ ? N Y J M ^ ~" $ &~( &~$*!~ ~ p N X L R Q F X X K E G J F W W K T K W Y v ~ ~!  ~ ~ s ] R N G F M U ? V T _ ? L P E L T N H M U M S > O ^ W W Q Y M R e ~!t"c"~"N!x ~ m V I Q Q T L J S ] K S O > Q K K X {! # &~+~. +~&~"~!  g ] M < P S H V N P O M Q O = [ I T M R f R g m f S b U F I G S O G P N Q L H g E a P ? Q H B C a S G U M V H \ D S N ^ M v ~! ! !  ~ w h K J F Q ^ M P Z B Q Q W G J R L I l!.#\(D-|0~. ( #?!  ~ E U M = ^ G A K L N K D \ W d J U E W 3 = X b g U R [ \ V O W Q Q O V M Q ] L P _ = N S W a H H J O T @ W B C t E J ] F a i o m ~ N U _ P J Y \ D Q M ^ T d U W M L T H U r! "~&~+q-[, &|# !  t P Z E R a J C ^ ^ < Y J b L D P 8 K d J S [ R O J B ? [ P J G R F ` e = S ? 9 > G R I U P V ` ^ E F K a W S I G ^ C D L F K ^ N J H G N ] c B M _ Q J O V B R M G S d L W g ~!~#~&~( &~$ !~ ~ ` N C S N G O L R L V f T I Z R L W M G K ; ` _ U W L K @ O < V h D M J J R > F Q C Q f P [ R D ` L V Z < c G K S Y G M D S O [ K E = = Z T J > P [ < [ M T A G I R S _ Q E O ~! !~"~#x"~" !  m J @ N < @ L M Q e E K P I L M C Y J T C G L Y P R A T G L d Y E G X I : T 8 L S J P [ @ V M _ J N \ ? J [ O ? 9 = J Z V < G = B I P P < W Q I P ? A J L E I \ N Z U T Z Q D ? ? v ~! !)!  ~ t ^ L N K M X I B U Z K T G V Q G Q N A O K \ @ ] R Y = D U G M 5 X P O [ O = L E J C G ^ E e S L L X W T B T M 8 [ I D g O J a ` H X K B \ G ? Y S ? I V V Z : ^ A b Q ] O K J V N N a ~ m [ ^ Z H N F U J @ W L O Y V V T M T V I N T O ^ @ Z K [ [ G Z W [ V O L U N K N L I 0 C T W O V P [ V X J M V V C U ` f I B I H T P O Z ] N \ E G T J K I 8 L H X T K C K 6 Q D V U I V P N d Y U Z I L I W Z W K ? M Y R D Z T U [ > F e W F O K P ? \ V Q [ G _ F L R O M H T R G U M [ a P Q K H M T H X _ ] Q R V E V V V O Y G N N O I W K 4 Q Q J K P F ] [ S P N @ Z D L W \ Z _ [ [ A M U E O g H Z H S ? S O I E J N P G N B F B Y Q M E T G W R R S 6 Y W S O O S E @ P W ` Q K K P W F Q B D ` H U D B F P L N M Z N ] C J Z J D ; M F E U N ? N R K K 0 U ^ V I T 2 N I : S V W X N R Y U G Z N R V m S I V Q R O < B H M P G \ W F E K K M Y E [ P \ H G D O l Q M M 9 F N A R G P e b H J M Q T Q B H K L D V H P N L B [ R T ] J R V \ W B 9 d ^ S [ G Z I P J K ] F U ] V U J C L Y Q F @ S Y S K L L Z M I l M J Q [ V j M Q [ Y E V O N ` P T K F [ M J C O G L _ R H H = U R N B ` K L G L L O G Y ` Q M I P V I J H W Y F P ] P F @ Z C F M I J = D @ L 3 > ] P R L T g [ L O I Q O I S V i W A ^ G Q X S I K X G B W R W P C S F M c c M X M X J M Y R G C E ` = E I > G [ = G N = I ? I P W ] X X P @ I R G X U H Q U S L M 7 F S H V P L W M R a T O K N Z G N T X W \ Q Z Y D U X F L ] M W P ] @ N D C @ J _ E V G F K H W O G _ 9 K I F Y O I N Q A S R W R P E B M G [ L O / S Z Z a A J \ ^ Z M L R @ T Q Z L ` @ J N S R Y Q U P V Y \ B W L V A R V R N E R M P L H G c ` L R [ ; Z J G T K N Q G V D W g P F T Q H L L H U P F < [ _ ? = N ; ^ N G < L E C L G X 9 > K U J N a O _ W \ F I V C V O V X O c S Q S g E Q O Z C T \ V W D D V V T I U U W P V [ ^ L V H V I P \ [ M S P A W B F V C Z A P Q ` Z E = B U M N W O E M c M I O L U b Q Y A J = 5 R P d M [ ] [ K T \ W N 6 _ W Y [ X O < F W K [ P D b Z M K G ` F M O ? M V C R X V O W K C Y U O 6 M U R U L R O W [ D U N X L R I N P B L G S R R K E \ L C N W N D S M > Y ` O D S = L : J I K U I U @ [ R = ] I L Q ` J I B B ? ; D ? I N V K > D U H c F E U ^ _ ] ] O ` e D Y N K N O O W L Q N T ] W Q B Z H Q S B C H D I H P K V ? R X R \ P K E [ = L D D N S F 6 H V ` G J T e S E N I Q N R A G S : S J H ^ P O H H F K @ Z = T J C K U F D @ ` G D U F G D P O W O : G i [ R ; L L P H b Z N [ D L ^ W Z M L K P G W O > E ] C 7 A Z I I D V Y : K U K A Q C ] K ? S X O E Q H L \ G L Q M H e S L R K Y M N Q Y < ; U P E D U / M P Y C N O M R R P M S B ? Y P U P H F E D F K L K P K J M o ^ ^ J F V H I W T K ] Y P R F T N X B M O T H L \ [ D Q h G L O K B J e b U R L X E \ Q M S [ S E R R S = ` N O E N Q W R G J J R J F Z ? @ O P T @ f O Q S D U M S M [ [ R X Z W U R E I O . C S J V U P I < E V P B X K L _ Z O W H F H N F V 5 Q 8 [ M M \ e A J ` J Q 9 > N X R \ L N R S b H H M M O I ? G ? 8 K N J Z e X l M N ` H P L 9 O K K U U J L \ I V M O B G T X d ? L T Q R F V [ W > [ K > ` M I D X A G T H P X ] H R P V U M 9 M V X H 3 V U Y O C A [ ` K Q E R X V R P T J M G B I G V R = J J R T P N P B L K U ? O \ R L N W 5 J V Z 6 M T T B N E M Y M P Z I Y U U U V G T L U F R S Q c X a M R c X X O L L Q ` c U D T E R R @ [ K ` L P G D P F [ A O O X H R K R W N L @ 9 O C O * B ? [ T K M S L B I L T K C J Q \ L ] _ K f \ D P T K ^ D L O I H M [ B X \ _ = M M N ^ K M A Z K > Q < I R M > ? W M T N \ U D Y ^ O C C S R D V M H Y \ ` T C G ^ P d J J I T [ I A P B Q E H Y N ^ T J b B S M S > I R < U _ U K O a L J S W Z S R R W E R J D S U N [ Q C C L V C W B [ F G > P N 9 ? \ J C U [ T M S F P O O J M O ^ ^ H P M N L ] M H U M g O W D = Z W O \ P I G ` ^ ? X Z H H a J U E H \ C L X S K S A X b } q W ] j P Q D O ? G M N [ H ` M G Q O J V O J M R N I M O P b X > C S _ I I T G Y W J A Q A S J Q e _ J F F Z J D G \ M Q X K @ J Y M [ F _ ; K j C H I ? O G V I R ] _ P P F D ? V P I Z m v ~ ~ ~ | a R E L c < = P o T Z a U Z \ W L Z Q ^ B Q J N @ M O V X K B ] L a O Y Y ? Y H B Y D [ J J R V K J U I S _ R Q W M R V L P G N E S : B d K O K ] I V 8 W J W D G H O J Y L J R Q b ~! !~!~!~!  ~ c Y O T I R R Y N D _ Q O A S T Z N U J L X P B > G K @ H V G W F V N W G P M T T I S O C _ L Y ] ` Y D N ` : ? g O ] F M \ k d N A d F O K G ] R H L A O N X @ Z K O @ A V ? \ ~! " #M$ #M" !  ~ P [ G H T S Y _ 9 G Y M Z Y X K O M G G O Z T M K H W G V M T C Q H L \ J H C 8 R Q ^ T = F B X H H D Q M R P < A N ` b R I U E V K E ] S T B Y S W K A M e H S I T E > B M i ~!~#D%~&l%~#/!~ ~ J I _ d q 6 I K J F Z O Q R M Q Z S 3 K T O W G @ K S _ R Z T V O M 4 K Z Y V E M ] j b X W R M I W > H S R R C A ` ] ^ Y E Q P T \ < B U M D F W Z Q P L B Z k K A [ O _ Y Q ~!~$ &~( &~$ !~ ~ i P R O F [ X J O U J H R D L G W E Z X M N Z B Z V O V H O I D ? L M J ^ T Q N J E 3 W _ Z [ Q C = W X P \ P Y F L Z Q L @ [ M D S Y C c < ^ Z W E M ^ K K ` E T E L J ? J O ~!~#)%J&~%r#B!f ~ k ] I V a A T c O D L L _ b c W S < N K S R A Q O S F K c S Z L L J V S I j g P ` R U L N C X D P ] C F W L T I ] X T O J M I X K Q X T N M Q R @ D : ` E F W @ J K Z Z S M ^ ~! " # $ #B" !  ~ a P E @ F P Q A a G T M M X T K M D b 8 a O I T = K H Q N R X G [ Z I F G K R Z S J < Z S F e M Q T \ J I R ^ W M N W \ S Q W J J M < E W c N 9 P N G R E @ N W _ O T N U N I f ~! !u!~!~!  ~ f P G D K V O a I S X U V ] ? L T Q ^ X L B D R S W @ M K D F Y G X ; J S N I T X L d K P A L j H G O N R ^ C X ; O X T D T H X a \ G R [ I P H ; D S Z S Q P I X R [ W U Q S K L d r ~ ~ ~ t ` T E > M E R Q X V ; W < K d T C M L X = R ] \ X E N L P V O K S G [ W Z P a L T 9 P K P Q U S @ Y @ Q F G I B Q I O [ T V J ] Z K W J C V G N F X ^ Z T > G V W \ W J - [ Q G V F I d e e b R a @ f M Q Y O b M I F V ; H S L U L Z W L ] M S W E Z d ] V ? 5 A P R S S T = < M L J [ ` X N U Z U @ C Q W @ F @ M T I E N W U ? R D O E I S V _ = > N ] I J P M U J E I J I S ^ F M U ; Y I O O Y E [ 9 c D R O F P T ^ T Q N W ? P F K _ P G Q W M E g S = Y P J Y ` T S < F M P ? P T C J N Y A ? E L R O H ] O ? N h T J Z T I X D : L W R D a W U e O A H L B E a H E Z G J J T Q S M F W W U I @ ; Z M G N ; Y V c V M O \ L L H Q @ W G b A ] M I M S C ^ B O < P Q V J N P G L U N F 3 A Q P F M M X @ Z R P ` _ ] G N S N W e I L V Z L K ` N J G U H F T ] G R B J M ? L D I K L P K J E C ] O R Q S J b T T I 2 Q 5 J > O \ ^ G Q \ F I M ] L Q H O O N ] U O H G D > _ : O L Q K P V ` = < R B I Z J @ F M P O M k J G G ^ N [ V N M e J A B > O J \ I R B K N G R H J U \ < G ` C C ] E T K 8 ] O P \ P K W N O X _ W M K / @ X L Q Q K E f I B L ] e T A ^ \ > ` M K N T M T N T P Q V G L A M D S N \ O Y K E L P V @ V D N O J R E S L N Z N R H G _ Z L _ D W S F N \ L T E \ S W X K D ? M b A C M ` M S S W V W L \ G X L H P Y ^ C ` P S R J R T Z P B B O _ J < T \ C H V Y U S @ O O k [ O K R U P E V T U M P G L S S 4 P R T 5 D M T C J L M F [ [ I T R G N S T : U M Y D M G [ I J R Y D F Q ? Z F P E \ U U C E D m C Q K Q a I b ` N J E ^ W J \ M Y P V T V O T K N B Q L ? 9 L M M E Q K Y O e Q G a P < O > ] A P J Y S B f ? I G L O S d U Q I J D Q P N a U U M ? P [ K U G O H \ N I U I E W P ^ Y G I K J Z Y S O ^ Q L b S B C S V O N = M N X c J K I Q S Z c Y G J U K P ? ^ Z Z R ] P U K S R U P S > P G ] @ I < = ] I M K A B E W X R X P g Y H R T ^ \ \ G M L N M Y N F @ : W I M T O U M H L _ W m H X ^ S _ = D X M L D Y J H V R N M < J S I h 7 Z H W V T @ R G P S J Q K C L E N R O L S 7 Q h P A H U D I J B Z N J P M B Q Z [ Z E H T M X [ T Q @ c E \ G H P [ V G Z U d G W = @ > @ O O A K V Q Y J E _ R M Q I M ? X L O M K R U : J < M D K P S T > [ R V G C A F D M P Z < [ b M a V U V M N \ I M T S \ N F L 8 6 \ L N N Y Z D R ] J E J H \ L ^ Z N S P W R I \ \ > G I N c Q N T H O Q Z K ; U P E \ \ c U R X ? Z W K I I > F C > Q A L F N I K a R X S U Y _ U L P [ @ R C 0 ^ \ C N ] L _ T K C K I Q Q E R G L U @ T e Q : = N W R F H O @ < C T M T j U I N J S C A R i U C D Z c N Q M _ ] N \ F c L C V Q Q T H F S T T L < H a O N D S P V C Z L < Q Q O J U Y K E R S B N N R I E S K W [ F E L C L \ Q W V P J B Z V G P L S ^ X P V 8 B J T P R S H : W W Y D H F \ [ V a P U e K ; Q L N = N W S L I G T X R P E N M N J S b Z X B U E T F E T T i R \ T Q G N V M d P ] Q d S W V G U O e Z _ R L M M L K Q U Y Y I X U [ 9 Q ? J V T R M P \ Q < X J S W B R R P P Z K = J G N _ M M P E L I e L X O J O Q D Y P R @ Q S e M H P _ O C X K Z R H @ C U U = T W W U L P W Y V I R I I D T [ J O ^ F Y P Q E 8 I N O L S Q Z S I S C F J F D S G 6 H J O F < J L L X W T = J U O A T F R P G H Q G J T F G I [ M Q S V Y 3 H F I G G > L F R E U e T O N I W E L Z O T D E R S K I Q S \ S N F V C P T K b Z M J L H D W G ] I M L S J T C U A R U I O H N B H I F Q Z / \ U K ^ L U S @ P ^ Z U O N G M T Y M H P ? C E R V I J M D P S M g S O T R \ M F K I Y > ] M E C J 8 X ^ E T 7 J J N N J P R A K J P I U G D ] N ; S O R ? R D B < D D L Y O L R ; T F D ` X W I Z P I D W Y M B H E A Z P E F @ H G W Y E J X H B I K Q N N Q F U I O D I ^ Y V L ] i Z a Z S R F F N G S = ? W F O \ F D H R M T Q R D N B U Q A G N K L G K X K V V Y ` H k M b O U H E U X [ L O Q D P H G F a A D Y F l < D \ ^ H Z P H B @ J N L a T Y > T O X T O Y E V S Z ] U I M ; N 8 E L R N F W ; C U B ; Y O A Q Q V T I [ T ^ X L P U X Z L U Z U K N J B O P ] c K < \ S L X L K K F H Z S T L N ] G J D R B E F M ; H S Z U W Q T W P V U g M H T O T M @ O L T G G I M Q G ` X H M W S O R Y Q F Q M ^ V N W E A P L W \ T H E M U ^ P E T T R W O R K M Y P F @ V S Q K U V R N @ ^ L J I U N c ] ? Q _ B S S [ C G _ ` E g O O O Q ? I ] S R G ` H P O <