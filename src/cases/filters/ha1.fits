SIMPLE  =                    T                                                  BITPIX  =                   16                                                  NAXIS   =                    2                                                  NAXIS1  =                   96                                                  NAXIS2  =                   72                                                  EXPTIME =                   60                                                  DATE-OBS= '2027-01-06T21:02:10'                                                 FILTER  =                 'Ha'                                                  END                                                                                                                                                                                                                                                                                                                                                                                                                                                                                                                                                                                                                                                                                                                                                                                                                                                                                                                                                                                                                                                                                                                                                                                                                                                                                                                                                                                                                                                                                                                                                                                                                                                                                                                                                                                                                                                                                                                                                                                                                                                                                                                                                                                                                                                                                                                              L ^ O F N S X V P M E f Y H J 3 I @ W V S E : M P W g M ] @ X X K ? ` V O Y Q E H F Q E D R O F T < J I R V O 7 ] U Z _ _ T Q O P V ? L R S F S L [ P [ Y V X O K X G K 7 S e F E F S L E W = V R N M K G V R R \ V P M D M j J L L R @ E Y S D O F N N Z K G L Q A E I S Q V Y V U Q ? ] O K 2 M R J S T G F R R E ^ T I T N N T O Q N Y T S K I d ; Q O K E \ = A P Q > H R X K L J F ? K @ X E O L I _ ] T N J H K T O O [ ? F ` M X I U Q S P N E E I F A V M N X E G K O H g J H I G V J I Q A g ] \ J ` H L \ W O P A Z ? @ [ E B M L G I N M U Q V G Q E X T M Y ? V Z U L G P Z P O L Z O N N H D d A L D R W F G E T C M H D N Z H T B U e h W J K P R P S > L P T ; L V S ? ; \ N B b E O W Q F J ] K N L J J B L A F > @ U E D F O V O H L Y P Y P L Q @ U N Z J Q H E H O N H K X ` H ` W P F U V D M \ I [ H @ C P T R ] K I d O Z K ? P J L L O K M M K V R \ _ K S ] ^ G [ J [ H a R G U T U E W R 8 Q Z W P f N R X J I Y T ; H H K @ N 8 ? N O M \ S N P \ K C R \ C U L Z L 9 G J K H V Q D T ; D ? S R ? S R B U [ K A W X M O R N P [ D Q E Q E H J L I P _ Y E ` T Y Z L Y V U O Z = N \ L J L E C G V X S Z T R : S T K J G X @ F K J ^ U G T I N Q : F V M J S > J O V J Z [ N W J [ S B I O ? G W F I P N [ A P _ O J F : [ S [ S I I M E F T Z I ` F R > V N I O [ U H Q R R L U P P X O O P K U H D F T N U M M K V C O N P G @ H D Z X P S Z Q L _ ^ S F D R M J L R [ ` X T C @ J O Q J S W A Q X T X ? K d E C J \ X C [ F H Z : N N O I M S T M Q H L R a P M X Y N M E Q M V < N X ; O F K T ? H f Q R D ; G M A R L F ` O K [ C [ J Q W R S Z W b Q W P T O T > S V I M Q C F S R ? N c j R M @ ` R A Z c K F K N J R J H S @ R I ] X Y J F P N L I O R [ O [ X C A X b N J P H ^ S Q R Q G M G V N ? R 7 U @ C S E Q Y M Z Y B Z P Q ] W N P C ] K D S I E U P = Z J O Y Y C M B L c \ Q _ T L C R D A ^ U R D E J V P V G K N J Z h M M S V E N V C E K B O N 8 O I X H @ P \ C M T O U R E Z R T W K K \ F J d O ] N W Q O Q A ` Y 1 Z J U N G D [ R I Z M F F O U ` P U S H E J A P ? G V M K U H L ] Q Q I [ ; R H P W e [ 7 ? X M K ] X ] < S G e R L E ? L P Q Y S L V G S = U Y K R K E [ S \ X Z D > F Z m ~ s s ~ Z ] Z C M L O P E D N G M I I G U E U 9 M M L ] E R X U C B K 9 @ J [ P i N K g U S D G G ] B X K X E A O L F [ ] Z J J C O = E O C a E U O 8 N I M P Q ] T L D L Y N C Z Q T P Z z ~! ! !%!2!  ~ j ` O W O Z ] ? > K V O F M ] W F F X S T F N X J m E O V M P < Y c x ~ ~ z ~ n X ^ S ; S d I M S L G H T P W [ C P O H ^ Z N M Z 6 ^ V B T : E g H G : T M O X H ` M X 8 P a r ~! " "."~"8!~!  ~ f V Y K C Z @ Y U Q E D J \ Y Q E e X H M K _ \ a S X H U N S \ ~! !<!i!\!% ~ s R D d L A M S K h Q ] ] H c W L F b W T N = U X T O ` ] A B V E \ U U G L G C T P M Q B O T ~ ~!]"E# #d# "X!N ~ ~ _ H Z E T N @ b O H T S B D R K Q S U W D O B E R Z T ] ] c ~!(" "~# "~" !q ~ t L R H J E R ] G Q Y D P ; Q Q J M I Y V K J P > W @ P R M J ] G M i S O U W W F U R R Q R d ~! " "~"t"O!~!  ~ Z Q V X C F ? N ` I S e W M ` R X ] I X N U I ^ L D W T V ] ~! !v"~#k$ #~"~!~!  ~ i c J H G S Y l R ` V O E B I P P G P U ` d N G V L a R D R R R L @ P P X Q Y O H E > C F P m ~! ! !?!%!  ~ k Z Q E [ A J = ` ^ R 9 O I T W Q L I O R T N ] @ G Q 8 T O ` |! !)" # # "~" !^ ~ u X B 8 ; F R X D L I F F T V R G I S a ~ ~ ~ ~ ~ u b T @ F B P G J W N ? b I N J ^ T E a U T M R U p ~ ~ k [ ] W R R Z F U C O h b Q G W I Z H T W W Y G T Q G ` = W L U J ^ ~ ~! !B!g!Y!  ~ l U X E Q a B G ; _ R 3 ^ [ S G M R b ~! !9!~" !~!H!  ~ | W W ^ K Y Y 5 S T G Q D 8 L V I T S R V I ` [ M G i 8 K M Q Z P O I Z W J V U F N [ c Q L W N M S Q E O f A N T P H _ P ` ~ ~ ~ ~ } ~ s a A c H ? U P ^ Y : R 5 b 8 R U N u! !|"~#Q$ #~"~!~!  m I [ B 8 M W I [ D P L K Q R M M ` N K K Z L P ] R ^ A Y E [ S @ a Q A \ B T K Q X Q b V : H 7 U L Z J \ Y R K D O E T C X ; K ] \ F E K J = < G d P O L : H F P I J [ _ o ~! " #N$~% $~#~" !  ~ p T Q h Y A P F K \ O L e O G R W N ^ R D Y B F I U N P N O S H Z ^ Y P T F N b J T T V M L R O G P ; H U Y X = G O ; G T X [ A V G F P V D E I C H N W I Q S N Z H U V d s! !~"~#l#~#~"|!~!  ~ V O V [ D E B A Q P G T f J M K M R Q Z J U [ R W Y T S [ N b Q A Q i K G K N W L A N M L I 6 N F \ Q U U [ ` X F G K H = X B H G [ O P b I F ^ X K N S : V a K N ^ U O S N t! !?!~!~!~!' ~ ~ e U V U O b N c Y Z W \ m ` \ U Y U 3 H O A U N P I X Q Y W W R F j > I I U F Q I Y P T = T N J H Q i 0 > Y K [ K P > G N Q [ i ^ Z ` L = J U S X < P M M _ Y \ P \ S F V L I k d ~ ~ ~ ~ ~ g j P T K O Q J T G F L K D 6 @ Y I a T @ T Z R ] T Q ` Q N W 6 J N a C F L O W O J [ T E S S W F T H D 9 I I ; Y a X Z Z [ [ m J P [ Z K O I Q A e G C N O > I N S \ _ B M P B T R T S V @ T ; J O T Q R R S Z i J Y \ M [ Q R P Z G N K T E O G a M Y L J \ c Z N L J T U ` G H N S V Z Y K \ S V J Y P C D M W \ K L V Y E U M ? V V H P A T N T D D ^ M C Y V R @ Y k F Z E U k I N I R N J J W R S P @ U G L I Z O G < P [ ^ _ B V ? D D J B S ? Y H S ^ Y E M U P V ] V M \ > J M ] M N S E O C C ` T K T U C K D D J W O J N A Q F U O S 7 X C @ ] G E N J W I C [ G T _ k Y ] Y N q H O ; Q L S G O E F E 2 B K P P J L E J [ I c G K D O M B V M X R C P V Y P ` K M N I E P V R S _ F J X S I H O D B K K Y ^ b ; ] V L S V T H @ R b d U ? P Q E O ] H _ c X \ F P 9 8 R \ 9 A Q X b O Y E N H ( U W K D [ h T U T S B \ \ : M A E Q B R C M [ S c C G E X K T N Q M A W L W J N \ X S L U I L [ Y h D X [ O Q U Y E Q U O L 8 C B D a Y O 8 J E : N S E M N W T Q U ? D T A R Z d V U T Q F P S B Q M R U e A ] D L W < I ] L S J Q U B U P b U L Z C @ T P K X d Q @ I b 8 W \ H Q F ] V P \ X G 7 B H J S [ I M I R ] R W S I T K I Z 8 N L Q F _ U L Y _ K E T I S W G ` K Y O M V C S G K W ` K L X ; E G V N W V Y V G C D J S N U D E N N [ Y U c W T I H J K E _ Q Q K P T B L H O S M A e T J X W V M Y G ] X V M a I T = L ^ E D \ R T > 6 V V F T V ] K > Y L K > L _ U j ] F W c V \ U N G G A D M T B Z H H [ U D X R Y C U S O @ : E O L F O Q N M C @ D H R I K T [ Y R U C P X M O H / I G ^ Y D X H J I A 8 H W W U N B = R D K O C E N Q P O ] P Z B Y \ O a < E > C \ Q d N S Q S N R Z G O C 7 ^ E R X S V Y Q O D O O N T U j P _ d G B J P M O X F J M V G > ; P W G N I N G H 7 C O _ P [ J T R T E ` P L P L [ O Z K [ H U S Q X G G K G X M W U d I A K @ 6 O U V ^ I O V = E ? E f K U O R N @ M U O J H = ? L Q H Q O H > E R L A 8 X P E U J O H B W N G F P V U E F a b U @ B E L G K F V N Q J D E K B @ Q X ? 9 G W E X Z ? E W V B L I R N I S H P r I J G W M K U L : U N B K ] K R ^ Q H J S P A F J V N @ c Y B ` O E I c C S 6 S C J a H X n G X P S 8 I G C P ? Q ] T U P E \ C O b L W Y ` K V B T + V L N E A J \ J S F P g D O k K D P b [ ` A Z J @ : T > Y L X I [ A 9 Z V X W = @ < i W ^ \ X I W P M I C D W J @ f I K > L T g L F P V R J > G = \ H W = R P ] @ ` C c R Y V [ Z P I P O J P D R S H K \ X > O O K P Q N Y V T T Z P J F S M G ] R R D : I _ Z = V K N T U O R U U N S P W D W L D P G U X Y J H [ R C I G [ 1 J [ B X M Q @ J b U b = R P X : T N F Y O R N U G S M C h H F 3 I S E V l F D 7 Q H Y A T Q ] T G A U U U P G S F N W \ M _ [ H L @ X U ] R Q Z ? ] U G O Q > 9 Q J V L Y N L Q 9 B I K R L X R [ Z X E P P S X ] N \ [ X B ] Y A U @ M D M < R N I D A P Y R O Q ^ @ G T O c K ^ B X K F Q > W B W I K U ? R P T _ ] I V A U ` \ P F G R I J S \ a S M V ` Q H ; U N R N H I Y ] ; M G d @ P < < K ` E S C [ J G A [ b K l Z V P Y \ ` L Q M K [ X L N K M k T g P @ M j : W L h R B @ I \ N Q P a L U E H E G d G Y S I E N R ] M N Q L I K D e B I I S Y G F P S L L N _ [ N S Q D M e H > G U X F K I _ V 8 7 O @ V X D G V P T X G W ^ L R 8 ] ; L Q H U ^ Q : T G S H c K T K c O B K G K Q X a S K V F E J P I ` d d E D Q I K I D N R D O ^ Q O Q P K L V Y 9 J Q [ D H N S U M Z G O F K ? G E I [ a D R C B 8 ] D E H a _ J K N Y K ^ ] L X P Q W Q Y c V E L F G I Z K O L T R O O M E S P F M U J K G T Y R F > T M [ > W ^ H Y e K = B E L G R F H E W V [ b K k D X P G = M S E S X U I P J Q N 9 H U R Z S D R O J P V I I B ^ X Y = > W Z O J W > W L S M F \ Z R G D S S H Y P ? i _ = Z ] ] Y C J _ I X N Q N \ ^ G E H K [ E S ^ \ Q P V W Z } ~ ~ ~ d k ] Q P M I O L S \ Z _ E F F E I I Y R L V B I [ I Q M J Q Q X O H D Z P 6 P I R I T [ N c Z U Q J X F ] Y A I \ k W Q R H L G N Y \ F P J K ? I T O L R E I Z C R C C V G U C i z! !@!~" " !] ~ ~ ] O T \ D W k F E F E ] R 8 H A E S Y F J [ W [ R H I 5 G A M M [ L W H H R A D K J J R V Z T [ J A H V S V U P > 8 V J A O T R _ G < U Q H R ` @ ^ H 8 L ; S D M V Q M F ^ ~!H"~$~&?' &~$~# !L ~ e ` ? N S Q W R ^ V W R J E G P W T V N ^ [ B L L W 2 I N S G P W ^ N U ` O W ] \ ] S U L R V N G W Z G D S Y Q R ] L U ? @ S A ` J U N M K V \ Y T E P U T B J J G B d ~! # &S*~/g1 .~*~& # !. ~ C i L B W > O L C I G C @ K N C ; O B L Q J E I R W P U J O h F Z V U U U D c o z ~ h \ Z L Q Q U N G P W H V D G T @ U Q M ` B ; ] f I U ] X G U c R X I M Z Y < \ r ~!o#~(;.~4p6 4+.~'~#~!~ ~ h _ Y M A Y P ` A I R U Z ? V D N N G J = h j N @ W T Y D F N W H ; F [ \ ~ ~! ! !  ~ ~ o 6 Q d L J g _ P \ B @ X N _ [ V F M L R N T \ M D a N C P J F J a P < _ R X ~!7"~& *~/|1 /~*~&0# !> r [ H L H X G N : I d b < L Z V P C S N S V T H Q J O W _ W M X : [ T A ] ~ ~!a" " " !8!  ~ [ Y ` F K K N L Q C R ] R F R Y P n L G Y U S M Y Z E Z T P U Y I G Z ^ Y V g ~!j"~$~&~'1&2$~# !Z ~ b Q S Y N _ K @ L R M S [ > U \ K N I G O X N A S R : W X _ I J ` [ K W q ~! !~"J"~"(!~!  ~ j N d ] K D O L H I T < W F K 8 R D F V c j J b W ` W F L R G G I X Q D U P T l ~! !=!~!~!~!&!  ~ v A G R Q ? L G L X R ; : R [ O J O I R N Q U E W > Y D [ U T U H I B Y P ~ ~! !R" " !~!A!  ~ V Q W X R K V Q Q N K E W Q U X X V [ e e ~ | j b f B < [ U K 8 V C T G E h < ^ E d s ~ ~ ~ l W [ B R U G N Z [ C W L R V M N P Q a S T C W A G R L F > T M H N O \ U U X O Q b ~ ~! ! !  ~ v m Z M Y \ M S U ] X K F Y K F K J e T ~ q ~ ~ ~ ~ d Y ^ L O K ] H T T N R W G I Q K D G H c Q = 8 W D ^ E O K V W P R R T M K M J E N S B O T M Z U b K Z M 7 L T N ` I Q B A I _ c i h ~ d i r L F a 2 ^ K S M N R A O R I _ < P K v ~ ~ ~ ~ ~ ~ \ f e F T R N = U I H E J @ K N 8 R O [ L > U [ ? G U L R E E J K i = R I Y E S N N F N W ` K J B ^ R R > ; G ; ` < U ] \ O S S V X ^ S F W ` P \ D S N I S K [ J \ N ^ S [ M S I W | ~ ~ ~ ~ r ~ c V M L I C X T a M T ^ A \ 9 G B U Z Z S P M N ^ H O J V L Z J M P J O 9 A X N X g K G N J F S ? M M N Q T V M O V 9 b V G Y H E B S T c E ^ < P ] : V U X T ^ H Z R W ? J \ [ Q T r \ d a Z e I E S D Q ; @ C K O S Y H X Q L A X ? L d D ] H F P S Q M U = d 1 _ L G W < = V E = S 5 M T D B B @ S 8 R B = O S S K R I F : B J R b L V < \ a c V R K A M O P X R C C ` H Z a N @ Q _ [ M I S d P G b L X G f U I A G b N D ? H J T b O Y c Z G X N Q O ^ T M W E ] O _ 8 N F P X G 9 b P T I 4 V E Z R ] X H M N ` \ J M T G L D J c B R E 9 R M H E P G I Q K M S S M ] Y Q B V \ L [ M S K P k X [ D P R D C J L X M P K L M Z 5 Y W S ^ T [ F @ Q O Y Y E P E U T J V O G b M T X > J T H ? S A U I \ L R P ^ f M E d c J V Y X I V L ` [ H X N N F T P : K V W K T \ ? S O Q T H F ^ J W ` Y ` T Y g F P ? J d P \ F U 5 Y M D V F Y P J X ] Z ] V _ R P S Z > J B M M N f \ E T R m ] Y F P O Z H H [ L _ K G Y T > G S T S K B L A R = _ L \ j c Y J K G ^ C H P 6 R R [ C > I Q G F ^ 7 A U Q R M M < I H Z N Y Q R H Y [ T R F V D G = Z T M U M e P L @ U I M N A 6 Q J ] P C T G X Z X K N E V M G L \ Q F @ V G _ V S G M S O 4 T > G 3 J L H < Z P Y D \ ` F B T L G X ` O R O f F = H Y O i ? N T ` _ \ L P W ? Z [ [ S M T U \ V K T O N S H R 8 = T R = T D ` F R F W B K G Z M I N ^ O L N P ] W I I F O M > R ] V N P > \ L V G ] V T P = U T @ K ` F U V R ; I K N M R > Q P G K R ] f V O I R \ C [ ] J B 3 G Y Z Z \ H W T U H M ] I Q Z J Z X S U _ W b U O M ] H P L c Q Y U J W B R L F _ X E M X H L N K N > K L a A I Y O G X P R L D R S O F j L E H D J b S O K V J Y S X M B > J S P L Y < H d 6 B V U > Q U P H Q R F T C D D V N J I K P R A b Q S @ H L Q W R R S Q E f f L J P a ] T > ? I X N R Y J N B V D a O 7 N V P Z \ X D W J _ S C F ? [ M G Q J O f A K I N J J L J H H W V I [ H D W S \ _ G P Q N R N H E Z N F C Q ` b ; C U F Z T S K O L S S @ V : Y ? Q K ` ] G Z [ W X R D Z M M Q > M b R O I K [ R Y O N K X O b C U \ J N F H B Y D G F B D ? N N Z G U C F O H 3 I Q < d Z C L ] _ g S P O _ L j B T L K X F a N @ X H O O F \ N Q A \ P D H c F ` \ E N L C Q S Q C G P H K K M \ G K M B Q F ] C a N Z I J H L a D P N P _ Z Z Q I O K U P M C ` I P W M M Y P M S L N V W H B K [ D T V Y W U M O D L E N D Q W J Q G T D L H H G P : \ X E H V B J S L M O S W K : L W T E W K I L [ Z Y F Z P \ T U S F P _ C J K V B O T U W W V K U W U F R L ? X T f O M > M W I A f M V X A h Q ] F Q O W L H Z K W a U V ; g K O R Y S \ I F W g R N K S P T X < U C d R U O B G Q Y L ] N C V T A N P : Q T L V K N S F H K D Q K B ; J P Y D X [ W Q W ` X P U b S ^ Q N h A W K Q @ P P T ^ c M Q [ G L 8 J a A O J [ H ^ S H R A O 4 S I [ P O V ? L : P f G : G Z > I C E X D Q G N S W A N L W T O K [ X W ^ K F Q P L L D U L C Q D @ O G K V U T Q ] E Z ] W G R M ` L Q O F O J \ a I E M F R ` X b Y A ` D E X P ^ \ @ N R V : O ] N E D K I Q S K Z : = R B K H J T N J U V ^ [ V H W G 4 M @ U U ; 4 \ Q I A ^ V Y B D L J Q ? M R ] : M U Q T < S L I ? B R T h U 9 Q E H P L j O H R Z S M S U J C V S J H I @ R @ @ K J N O O Z ; X C M U C S W S V K Y ; N A m S D ] ^ H U ` 6 Y Y D Y \ b K K X H L L C R D D L P ^ J Q T I Q I ] F N E a ] 4 O 3 J X f G = M ? F Q ] O L M S G E W I Q H S K d Y c J u O S P F D P b > \ I U Y N D V R U G f T \ W F N \ R O L ? ^ g W O Q Z A L d A H R E X A M N O F Q N i X ^ Q R U X P U T ; ] ^ Q @ P L L C R _ I V _ N P S > G J T Z X [ Q X 0 > Y Z Y L > m Z Q n V X W N Y H G R F K @ D Q [ Q U D Y P N N R B A B F S M O : E U > Q W B W a b V W Z e V U O W N J [ Q Q D L U R M Q L O M W I 0 [ Y V V C T K M G E ? A ` Z Q C b X U M T V I Q W R P 9 ^ [ R > a H D [ S Q S [ F L Q Q P V V L G U H C J K Y [ [ J D Y S D X I T N @ @ W D L I T _ L Q L V C d S L C J S H K T W P I X K Q E \ ? _ = X O O J H : R Q N T S J T [ I V T = H c M X V I ^ O _ _ O [ Q S O ^ F I B W T W 7 U Q ` [ C Q f T Y [ > ] X K U K I N M X Q D N Z G Y X > V R L S ? J Q Q Z U R Z N T Z G Q d E < V K C Z H U X 9 b M C K Y I Q ] ` K J L R N g I a W G I J P S S J O H