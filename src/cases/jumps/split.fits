SIMPLE  =                    T                                                  BITPIX  =                   16                                                  NAXIS   =                    2                                                  NAXIS1  =                  116                                                  NAXIS2  =                  118                                                  EXPTIME =                   60                                                  DATE-OBS= '2027-01-06T21:02:10'                                                 END                                                                                                                                                                                                                                                                                                                                                                                                                                                                                                                                                                                                                                                                                                                                                                                                                                                                                                                                                                                                                                                                                                                                                                                                                                                                                                                                                                                                                                                                                                                                                                                                                                                                                                                                                                                                                                                                                                                                                                                                                                                                                                                                                                                                                                                                                                                                                                                                              R I P Q L 7 R K J R U S O L F D U > R K J E 1 H b A O R ^ L Q M U P O B M U D A e _ T I P T F U C D W G R R Z X E W K E S B = D M D P M D D J T W U B B K Z D H Y K G S N R M A M \ I P M F Q K @ Q N ; = F Q H H N M K J @ V Y Z J K L S I Q Q I \ R P U N X \ H [ \ Z P R E - 6 @ = F X X R A E E Q P Y B O [ H ` 8 M N W Q ? ] Q O O Y W T N N X : O Z H c K F H H U U E W V 4 R M N R S P M R P F ? Y H U i I L L 8 L X Q N S J T W D J T Z L O M V K N H A R Q V O F P k M W G N Q O O O Q O U P U L i P H I T V S I 9 j d S B Z W K ] K K L E T I U P = W I U J V F G N 9 V Q a L L T F H L < N Q [ F G A B B K T \ R D X K G J I M : 6 O M M V H W W Z ) X U L f F N W F K B V H Q L C Y N O I N Q J X J X G S N ` [ R P U U P T D X I C f \ P @ T C T C C U N L \ F S @ [ R N A S N Q \ Q ? Y W S F V O J I C S R P P N U N V X [ 2 J @ I : T f @ K T Q [ C V G ] F U V L K K V _ R L E ` S E K X L R S Y M P S P T G G > Q A P P ] \ V K P M S T A N S O ` X 9 U d B I J @ [ N O O Z M N U V C L R O R G U G V O T O ] Q e K ? 9 R O S Y W K L T _ N T O M R Q J < V M N M T R b E F P ? S H o P E N D Q M ^ W < < Y e W M R X = T H N D X X Y L T ^ G Y [ H @ W K ? > > F V _ B ] \ E J Z ? Y M Q Z J Z W I h W 1 a L ` O A _ X Z J V I F V Q X X Y ] L U \ ] W K Z l 9 X Q A P O ; ? O E K I L C J Z X U M S E G O V H S E d [ a S A A L I H I Q D Y [ F N T R 6 N Q [ Z Q R F L V b V _ R G [ M K @ D D F E P M P ` \ G Y M L S D T D : X ? M K T M \ T Y C O G P L P A R [ V D c ] R W ] Q @ T C Q X N L O V F _ M M V V K C F G T W R X E V V S X A P V T @ ? R W P M E O Z H T T E T H _ V L = H T N V Z B X T E W M O O E : J C R B ? ` O d L > Q F [ R S R N 5 J X 6 ` S H B P G K M F C N ? F ^ X [ Q ^ X U ? I L D D V _ N A U N S O \ W W P ? O M F F B B U Q E S M K U N ^ H T S T X O H P B ; L T J e P E K J W I C O R O H @ G I O I A W Z h Z F [ O 6 Q b M J R T H Q H F O ] C Z U L I P \ Q ? M G h I W V Q O L d ` O P R Q L R H > R ] C W T G U X b < S < F Z T K G K \ K S W O T W P ? \ A E ` [ Y a G @ M J ^ J W X U J P F P O ] T K D K Y ] M P ] Q P O 2 V Y J T K a @ O P C L Q ` J I K S D E K P N V a C J B P V [ E T P K a P X H W > M M I O [ T V W K C D M X Z Q U Z R O ^ P E T P G H L ; 5 S H P N R G Q b S W P Y O [ T A H < N Y ? I N [ N > W F W N Y Y F N Z P ^ A K [ L N O < W O K [ O L M V I \ C @ M T A = N L S Q W ] \ Y Y L E ^ j W @ 4 @ T d Q L Q D X U I = ^ P a M K I B [ U J O X R [ c V H R J ^ Y H B _ S G T W Z R \ F V ` G W U O Q A 5 S Y ] R [ Q T L a Y \ M J \ X F O H N [ B ? N O ? Q K \ J I C W T L K J N M Q [ Y E O L X T Z O K W 4 Y X L b M G Y P ^ G 5 _ O K ] O S U S R Q [ F ? N ` N P a T _ u a A K L G @ R L V T S V Y Z S G O O J W S V _ H [ M D R B P R W S I P @ D D Z M T I ? E V I S N P E J Q T 8 P N J I Q P H U V I L > C 9 U > Z W Y R A K i S G Z @ P Q ? Y = Z T a W Y : L F M G ; P I S M 8 H W I R V V @ b W V @ K X Z G X ] ? \ > L _ X H U I K R [ B N ` C L U M O S Y B V D Z c P ; O = M G c T b d O F B P C P M O @ C R U O ] ` [ T T J U 5 ] Q ; \ \ R R < L H R F R N 5 L N O R Y V _ C Q I R T [ H D Q : P H Q D C b N : T V I X G Y P R V X S B a Q N O I I K J D S M L N ] = M W Y b V 8 T _ N V L W N Y H D I Q Q D a G G M J P R G S T ^ R F ] W K T W [ B [ G = Z ; L L E L L E G [ L ` K P M S @ ? X G ? M j R K S K ? 7 [ ^ Z I G @ D B G J Y 4 G Q O M U ^ U D R ] X N N R G H Y P \ ] T I S R M I U i Q A ^ X X F E X 9 I T Z Q S T K O Z F H ] Q _ M [ W S ] I J > Q F U V O G \ O B M P ^ V Z W P C T T a S 6 Q J H < I ^ M H M T P A : L R S b K O A X I M Y V ` C D G D E E 9 : R O ` I O ] @ ; [ J E X W F E ` @ U X O T H h J T H b N > O A E L I O R O T P I G L G L b K O l R M b B S H X V V H T V Y G R T @ T Y M W D I F Y ? P K L F G E Y ^ L U W P C R B O 9 N \ L W L E ^ G C F W V 7 ] J Y U S U N M N F A W J P G L F I L R K I U B ` U 7 G I M R C N _ 7 g O U A M N V L U ; W c J > O I L W K V H I l G H ] N P H W K L Q N I B K Q L R Z V b X Q U Q _ E Z D _ M c e G M H R V I ] a ` J R H J > M U ` 5 Q O O J V Y P T ? g f H T d E 9 G S C R f L H A R J S ; J L M J S B I P N L P Y T H A ^ [ 8 L G G J E L b H S T Q N W F F R J \ ] Q C C X K J M P F S J O ] [ M T \ O 4 g Y Q P Q j S M 6 C R ] Q M S P U P K V T l U \ _ b ] C T Q J 3 Y M I _ W g E L S N I Q K K ? S Q R @ Y W C Q Z ^ R I L U W ^ L C < Y V < Y E e G V R S . C D B G I S H V N ] P G K G A P S I F a @ B M N R N J T L : F R N X X X = \ N E I U U E G Y ? I @ H U F J J G W M ? Z U H A M V [ I Q B E @ H H N U S Q K Z A H B > Z Q N O [ D ] < H E P N U I P F D P T P L N R H D S M I N Q W F I J T T T F V I T ^ N P ] Y B Y V Q C U W E P U Z G Q V F [ H M O C T R Z ^ E K a P T N b [ E D K C N P Y C O R U X F V Y ^ F H @ D ? H I V T d N J H J Q S P N W L d P _ S E L Q S S H K L I H K T Q C C X T [ U U B E B J R J N Q I S V G U 8 V H ^ S T ? ^ ~! !0!  ~ W ] V W E Q X V O S ? F M F ^ T ] Y B ] N b O < N O M G J T T : S I N E T N J Y B J T = A [ D M R U R N M T O W ; P I 4 W J V U I O b S Y O e F L F ] Z F I W K C N C C Y ? > \ H I e G = W 6 R G R T c ] O ^ E Q A V R J E |!N"~$ #I!~ ~ b W M J F H P [ W C J G g @ V M E Q T O W E S N B [ R J = < @ W O N f W B S = ^ M N K ` O L U N Q \ a M M T F V Q X R F ; U G N U T M / I B I G R N O O _ M K H T N Q D \ E G X \ I D _ E D H ; L L a N S U P c L R R D Y ~"~' *h(W$ !6 s B G X P P _ H M W i U B R A [ X E 7 P N C _ W W @ < M < P ] I @ [ Y J F I N W G B T V H g : H E N F h \ ] W \ D H W G J f W V ] J O @ X \ a ? T G J ` Y K D D T J U M L @ T F M P J O X Q i X R M U V X I R Z ? Y F A o! #~)R.J, %~"  ~ U F M T P M H U M ; 9 T F X I J Z ` H S L [ X G Y ` O U U L N b = J R D ^ ] [ F N H N Y N H H ^ c ~! !  ~ ~ g P \ N P 8 A V Y O R Q V O ] E C ^ A G C G a I < K I Y \ Z R R T M A ^ F P H Q Y D ^ ] N Y [ @ A B M C Y P! #&'~+~)Q$~!w x G E Y U M R K \ U < S ` T J [ R T O X Z I D U N H Y W N g \ a Y G P P M G Z P W a V O Z M D N o ~!g#>$ # !~ ~ ? E F R d Q K C V S X W P K M H Y S L J J M Y Q E F W I > Y ^ P Y I I A X M C S F R P [ J J T T P I K N M ~!n#~%Y$Z"6 ~ Y V M H U ^ R > L ? Q X ] S ? Y M G R X R E O P G ] J U ; N L @ U J Q W a ^ F 8 _ H X W P R L E m! $ (~+~(~#~!) j 6 a N D H X V C S O I Y Q W W C F M G A G ] V R Z H I G I U L ` V J H U ] [ B S A N K K L S G K < N K Y k v! !w!( ~ a T S T C Y X V V L R O N ] @ F [ c P \ U U b S L Z a U R K P Q J [ L Z H B X X M J J ? Y ; V E T l!y%~-~2#-~%~!~ p [ S P K K V D K O < ; L n C ? M C ; M P M c H F \ M a H H K R E J C U I B g S F g @ W T \ 9 G Y S ? N : I X ~ ~ u ^ M L B V H R a J T N R ] T X C I M H P G O D J T L O D U e U F [ V G ^ Q p \ L ? S R O O d S [ F ; s!y$~, /~,0%N!d x I U X L W U S Y H O N W b ^ J D Q N P i O R Q F I T M E R F [ L A J d T [ 1 ` Q X g R N H ] G U T I W O S X T N P R ^ M Q K @ U J Z P U P K _ J R Q R I X Z O I G ` A g T 5 B Z E ` F S Q R N @ 9 T Q V 9 C H ` H M [ Y! "~&2( &E"~ ~ j E V [ T Y @ [ \ N G M Q G J Y ` J ? E O K T Q O T O H K W + H : G L T Y ; F \ D D X \ W N S P J C ^ 4 K O V M T L O R C _ b S Z T @ O P \ U J P F K G M M Z D T J U M L L P S _ P I V H V G O L 4 [ Y Y f . V I R > G J ~! " "\" !  k O T ` P D G M c E V W C K < F c L H @ M \ O C ^ V P U D M ] C Q F D E L U I S Q \ Q a F G ^ G E \ M K V T K Q S @ J P L : L T Q Q C [ [ G f F \ A [ H C I K J S C X M @ Z F T Z Z S O Q I F W V U ^ I O L S N F O P Y Q ] P a ~ ~ ~ g N H \ B I ` C G \ ^ Z Q O g Q V N G K d P b Q 6 9 P B O Y Q a H S I I Z N I I D P L E I O E M X c @ M S A M I = C S V d H = c S N Y S C ? V 1 M C S K ^ I Q I P [ @ K ^ G ^ O F F J [ L E C : B X R Z O ? X 8 H ? W S X Q F C O Q K W R G M T P I O B \ Z K O P I O O U S X P D ; ` Q 8 Y L X ; J Q J H X I N C H W P C [ J X M V V W T 8 F Y T L M V W ^ N [ P Q K O D G g N X E X > ` L V Q O O L W F F ] C T ` V E M G M \ > S P O V e \ Y K P Y L L T O ^ S T J Q F Z M L : V E H G I _ 9 Q Q J b N A K A S F D G R ] D g Y N Y = G G ? R d K I L D R G G J W A J G L H K X I T [ O R ^ ] C [ T R D V R ^ C Z L E U S _ E G I I J ] X X i ^ Z P T V ` J E S ^ I M K K N E ] N F I Q R F P M M Q ^ M X N Z V 1 ^ V S > f Q K I K X c U S V W [ Z C M S [ N T J I G S B b K S K R X P L T M G a W 5 R D G W P X [ O [ U S R G @ T E N O L T Q P Q O X L I Q ? M D R H E \ I S X g R H G ] M I L T H G I J _ O Y O L K ` B K B O U D ^ M L Y V ^ L e Y M R U C 1 K R S L H @ I d G ; T Q Z L G Q ` a S P < M M I T J D I \ G [ o Z L P W H K T F J J E H P L A Z M J 9 A [ C G a < ] D _ J J ? J R V T W > D W ] R O O Q L K U F O O Q _ X R Y L R C T H P G [ ^ C N g E D e U j U c L J Y M D Y D E G Y I V Y X B ] Z : I Z = C _ R J > O H J C I Z S _ G H K N K Q W L R N H Z N M T O L S [ X F Y C C J R ` a C C M J L _ ^ T I M R G V N I G ? X O D L M I _ Q U B F K = S M O K H Z S ? O 4 F Z R ] L P J J Z R V E @ V S T L Q C H I F X E T I Z Z S ? R D Q M P S K b G 9 E F K I L : f H R O T L Q P P B A X > R P W G U 1 b _ W M Q Y H J L Z ` 5 X V R J P L M N a O T ] S A J U V Q H K W U e \ a C d V G I H [ S V T D J N U T ^ V O C H Z V K ] C V V T ` J T ] V ] @ M N V Y Q a W Z _ Z O B R H T ^ @ Y V [ V V O V F F D P T m _ E K J Y 7 J i K O X W S E A E G W G G e G S Q M O i H e U W O J Q G ? M A P C G B N [ Z G M F H : O K c L E L I P V M G U T P T > S F E P < O Y Z K X R D P U S Z S _ P ` Y i R V L V O F N I Q S J [ Y L H M B Q R ^ S P B J M N ? W N O O J f O X J S H ] Q L E g \ J X U P ] i M V @ G X R Q D F @ Y ? N O K ] ^ ^ J I N H P \ R V J ` X J O k ^ i _ A N L D F S ? H [ O T Y R T Q U Z P R R ? B O E H ? Q 5 S L G I W J G ^ V B F L [ g R F E _ H N ` = Q L N U C L Q b K D J C N X O O [ I T \ P G U ^ R i S Q Y R R C O @ T X W K H N _ K Z X R [ T ] P b H G 7 Y V L P R B X < d E J E V d W V Q Z V W < S S T E H C J S P Z G E H D G Q U F B W J W C E = P G N D I F [ @ \ I X O : E R V M S H M _ Z A ? H 7 Q B B [ S P Q C N V ? U G \ ? G 5 G ` P Y Q R D M D [ S R Y S I G c P J M W U C 9 D O Y N ^ f O L ^ P T K S X ; Y T C P ` I Q J U E U h Q S B H A S O @ R A W K G R G K c P > H W X G G K c N W [ P [ = Q E a D S > J e 9 U ? G L L V b A E Y b N c a J < G Z H I S I F N ? L B ^ J R F < U T \ T I O > J d G W [ J C ] S ? Q 5 S W < S G N ^ H a [ e M J K T W N K R R I M F H G d L S M W H K O G P O Z I e ? H < O B @ S G P _ = ] Y \ ] I P V H L ; G Z [ R Y Y I P \ N = O L M O N H U L F G M X K U I \ X H C K P 6 8 G D Q I F M J \ L T U Q G b [ X Y Y M P N V P U _ C K d e E S K H V F ? @ ? U O ] I L K X = P Y J O \ J [ H R S O _ @ G M N I ` R I \ _ Q U L N g W P j V I M ] F Z B M M Q R H F ] H P b M D G H M M H J I U 0 B D S K S O I M R T T U ] A M i \ J M Q H J H S r ~! !  ~ e R P L U M U S J [ ^ G U V R G M K Z C J R C O I Y G J \ W V f V S > W V Y ? b : W S P B A E Q O O Z I R P A L < G C C H h V R C K 9 I K Q T W R _ H Z O ^ R H H \ U O O K L H \ U F I H ] h A S ] G P < C I Y 1 \ g G j N o! "~#:# !W ~ [ P W P U P b _ Y > N U V U L Q a G K G [ F D ] _ O L E L F G : P G K X O S S M V \ E O < J K Z d \ Q E V J U E M S M K A @ R ^ Q M K X \ Q F S [ O U S K @ K N K F H G Q M h L P W P T F O Z M N A M X C E U A b Q K P W ~"]%~(~' #~!% q V K Q G = M T W G b F K Z U c C ^ V P J L F N I P N T K Z G @ F O O P B O I R B G Q M ? P B ^ F Q U \ Z ] e I M X Z L J W _ ^ H ? U L M Y T J O P D F T H W \ > L _ h I R M h O N J ] Q 8 G W L P R O J S H E = h [ H V! # ( +I* $~!~ | V Q Q A Z P S P G O K O F X P S V N T P a R < D P S T V E Q P H J Y M M ? L W Q Z K L N S Q S T N | ~ ~ ~ ~ V [ D b W B @ R 7 > L G A E S Q X j B R P : b [ L Z ] H Y M N O Q X B K W W P D R I S U : T ? E S W H J e G ~"e&~)D'~#~!A | P d S ; X c > \ [ P Q A Y I K b T E I ] D E R Q B O T G P J V R J > D N a \ I G V O ` X @ L J f ~!d"~#~"~!> ~ Z J d A C ` Q L \ X J N Y \ D Q F \ N T W @ L U M B M V f O X L O Z S Z J M G X Q W Q N K S j \ \ F Z T I s!I# $R#~!~ ~ Y F S Q _ b ] K R G R ? S M N Y S W I Q L H B T ; N Q Z I R H F V W F N Q J Y ] Y R R F F M @ N e! # 'C) ' # !  x V L V M > R E X N O X X V ^ ] K > A K H C A Y @ Y O W e V N I f V U X d L c I N < > R S O V t ` K Y Z R \ ~! !A!# ~ z V T T D R : Y _ Q _ L S R J E W S D \ N Z ? T i Y S ] J G V E < A O O U M J ^ N O U N Q [ c P F {!<$~+&/-+ $~!N z V H C V H F R P F F C V T H M L Z E U N U S B I 4 F S Y W b A O \ > ] O V b Y P ^ U F e K M I @ N N D I H j f h q U V _ W J P Z ` O O O I R C H K N V W @ L _ O W L P T H P V U R U Q < S I V E T G M ? g M E M O I O p!/$()~-')~$&!2 x Y C K W b L _ F = S S 8 G ^ g @ ^ O X [ c I O a A H L L J [ R I Q : I P Q R X Y N R S K Y > Z c M Q V G W M = ^ ] C D O M A ^ C H \ Q V 6 O M E O N O K X Q b E D I 6 B U Z b P J U @ < R F Z L I X F E _ O A [ ? M F _! "B% &~%/"N ~ d R T L _ B Q T X V Q K S O M c M O ` P F P A T [ Y O = 8 E W U I g 8 ` P C Q Q X T C L @ N D P h S I ? N K H E T O R X N C H O e B S E C V Y L Q H R N E O T 9 C Y G Y M H D H D B N H T C J N L L G K = R F = H N D W [ d! !~"C!~!  k Q Y Q X D W M E L A F D O T ` N V N O Q Y W W ` C S L U l ] [ V @ V R H R R \ S L K X O K M O a M a J G O K V W R _ G G i T ` O Q P O D N L O T [ N N V E D \ U \ K X K Q D M G 2 I = R F O Z J ` O E J \ O Y < K M [ N F E ] ~ ~ r i Y 9 J Q C [ ^ Z S G H a F F [ 8 K B S C _ I K O U I ] ] S K Z R G J U B D P P J V J L O K C L I P O N P R V W T U O ` T M 7 _ B Q _ M ? X ` P A K G I P L P K S U A O E E I T @ X W M I Q D F O K : K D ; W J N E R I D > N T D X L E I S D O V N M ] B ] K N W N I H G P Q c N N R I \ U R N Q L X d I G G < I ^ b P J L O [ L W H ? J V k I Y K _ R I R J Q Q J K 9 U M J S Y Y E \ W H G E T L V P G c K Y T L W N M Z H A E > R Y Y L F T L M ] R Q V J U ^ 5 C P ` G V K B ? ? I T P W T M V K : F C Q ] I W B _ \ N N Q ` V d ? S V T N < R M D W J N L W R U W B E @ < \ M U U N Q Y O D M X R F ^ S P N G Q I J M c D M W I N V 7 K N U O V _ c i O P ^ S ] E N U O F D P O I Y b F Q V N ^ N U M I Q P Y > H P N g E F I ] C Q O J : F P Q Z a X B L S > H F ^ G L E h K P @ K K P ] X J G B L ` f _ N I S Z Y ] S Y B Q J X D O Y < F O H N [ K P W R D P M Y K T H K Z H H ` \ ; R E S T K V F X U M [ m D N I H B K _ I X I K R a W O B F I @ Y S O d N L G S R J S G c ] b H M L 7 N b O > K ] J _ 9 S L Y H R R G O T Q N I S D Y B F ] R G H J S C P V A e V V N Z 9 d O G > : ] R J 8 H I K h F X F I R N U M H a N ^ 9 U U K I N B Q S Z O E Y ^ d T M N P H b F P M N C Y X _ b b V E ^ N U N @ ] \ X < I @ A I Q k V V R M D Z Z U _ b _ L Z M P 2 Y M T a J G Q X J M R \ N H ` E Y 9 O J f L V O [ f \ \ U R V G 6 W Q Z H @ \ R E P \ I Y ] ` P I < R H @ N T S E N W U X O > Z M R B X R I k 7 C N b K Y W R ] P U J L I Z P L R T H K C R P I S = N a L F U A K I P Y ; V O F = R G Z J d N [ F X J K R N X F I L \ Q F R L M \ J V W S S J R E P [ R N R N P M O R [ J H U I P P H T \ U Y ? A < K [ P V R N O < P V X W M M e M R L a W [ O N O X K > ] V T P H O R Q L ] H L \ V B Q S [ T R L O M L F ] I O J W K L K [ b U R < X ] f A I K N M Z E P \ O T U : B X Z O N B S Z Z U Z F W W V S D = O 4 J P O _ T J R N O P M U A R L H V \ [ n H B T V F H H U D U c c X N O I ] K N C N ? S 8 B S L C U S G O : D V W J R D K G G D O B B ^ A H S a W U ] P ] E D R N H Y L R A S B K Q K H V ] G J S V F P U , M Q F J @ Q X T E J H P E X I K b N Y W = H J [ K K G O W T A F H Z F K B U N P K S P W P C G T < U I I @ N K A J P J 7 I < K ; c V C T S ^ W \ H d Y A G A W Y H K K O L F _ b [ 6 C U 3 T _ E [ C L Q V S G P \ ] J Q I ? L K S L P Z P M > G R J ] U K D R U N L A Y W F U O U N D M ? N O < F < Q K M H c Z R I F P G e J ? R M L K 6 I 0 E R Y P R R ; W I W 9 K C T - L P M @ I T N M N N F Y I S D S > T N ] X O E V P b B ] [ T S V S E K T U I W D L a N = R N R O Y X E e V T B < T A 6 E f R O K J O Z V H F @ S H ] U C [ W H Q > \ = U I F V O R I E G P A W T H O ^ W ] D S ] W L ? ` L G W M G Y V @ ? T V O H G N I a U S I S U Y T O F H L U Z @ N d L R J < A X Y F U V J L B c Y C R U O _ V W X N Q _ L @ > V a P W O W Z F P Q ` Z O d v p r N c W O P Q N G O M N P M R T Z > C < W A Y V < < X U @ Z W P C I g Q K h H J f T X K E J ` S O Z U S L W U L X P R N M X H > I M V H Z @ K B ^ T U g W @ [ I T O R A D A W X J B A C O S L R G E Y @ I R B L Y ^ P I M I Y E ~! !~!=!  ~ I ] Q G K Z = f S H > N 9 L L V A K F R V G E D G ^ S K P X E j L J N W Z K Q D A S R R M I V [ Z ^ G P Z A R T L E P E E _ ] Y S ? _ W R O O L _ K L K 9 M W M L K V Y X @ N H P O Z \ F S X T [ B P L N ; Z ^ V K U M S }!?#;%2$~"q!  { l e B : X i M D O B ^ Q E F K M H H g V P P Y O T K J P K B G S Z M 7 9 U _ 7 P N L P R b N Z F d M H Q M C > C U P _ D K P X F W L X ` U O T [ Z I f A > H Q K H P S L ? > \ V 8 S M W E : Q E R W Q S T d ] H R S J [ ~# '~,K*~%v"  ~ D A f X J [ H P C I Q N X A M R K E ^ V U W X L O M R N S S R A R W M R I F E D M K C G ? P O T F @ V f < 5 P \ g Q B E I ? P \ I S G N G D J Y X [ : U R V O Z A \ V E J L l U R I X [ ^ Q K L ] Y S R I T U R a = < g! #~*m0F.''""/ ~ [ N E S M A S @ B M T O ^ A T E ` a K K L R Z [ X D Y K F K B [ R O M P F U L K 7 T C H Z @ c b E P L W H 1 V m O F K D M H G Y W U U O T c G T R T I C O H W S a Q F B L = S X 9 T @ I R ` X N O R M P L H L ; N S Z P ~"~'~, *e%F!~ o ] L ] N F V L P ] Z O E b Q V W ; H L K T N K E P J I F Z ^ Q K C N E ] < P N W J F H ^ U H Y W a B J P X M V > T I Y V L W K I I ? L R S Z N S T @ R I K W E O Z O @ E 9 W Q Y [ T V O Z S T ; J P X M P ; T ] T H K S x!Y#2% $~"~!  p D O A M Q F K ^ 6 Y \ N _ S Z K F T M Z Z V D K T I Q V L \ G @ N d I U K P V H W R C N K L C P K a L ^ @ C H @ E K S E \ H [ U c T K ; O Y G R X K G T [ Z U d Y < Q M P E D Z Y Y W ; A ^ M N b X P Q R T Q N H A S L [ ~! !^!\ ~ e Z Y N [ X I B ] S Z 9 M M G K _ L D J L ? O m D ] I a ] Y G F R J e T T K N O K ] Y P O N U R Z V D M S W M H _ J J a L K G d K F Z Q S Q P O R Z K U A m \ ? Q N N M Q F P ` P K O J R P Q @ ] a W = ` W C Y H _ Y d H > g ^ ] d ~ _ ` X L ] K T T L M S F H B O O U @ T R F ] : R G K S 9 C D L B I e @ O [ U F B @ P - S O ] Y I W R B = E a P C K R = N W I V T W O L \ S Y S : M D Q N G a G G M [ S [ ] ? P U H X Q f X Q B G A ^ W @ ; N X I N B ; J Q Y Q I ^ O @ [ O T N R c O S Y X 7 W C J W F h N R B \ D P S B W X < Q [ P P M 8 C N ] I R H R @ F Z Q F Y Z P \ A R [ A R [ @ ^ \ @ J P c T R W N 6 N V J K E P ^ N N E S I P X Z N N G T H L L I L G U > Y @ A U Q > H F T V D F K L J M _ [ J : F Q Y Y _ [ S X J : W Y J @ T X = C I U P J L X @ M E [ 2 P I K [ b K L O Q F ` J X @ H d E S I I C R G F C V X 9 N c ^ B Q f R K N E F k O [ Q ? F P M U L L Q \ L D a R S T I J M ` W Y Q W P N O b F D d W P U p J C M F L P Q K S H K b j E D @ U S n Y [ E H [ \ O I M N K J L K N I S M N N V V 8 O O F : 6 ` O L R S 6 e D S Z P R P N ? F ; M Y [ F H Z P < ] R ? F @ T P T F F P [ a Y E O W D Q V @ H 8 P C V F W H X F W Q A \ ` ] 9 [ O < E U Q T c Y K F ^ B Z S J ? F I [ _ I ^ R V E H K K Q Q A 9 C N E K Y U T K J N Z K U W M M M P O U N \ K J R N M B E I L M d _ Y E A K U U ? E O G Q P O e W = K O W K E e V = F J P U N I P K W S W S N [ I @ H K L O Z Z S W M J Q X O D O F < \ G M J 5 P H I J S O J \ E R B W R A N L \ V P T V = U V J T 4 W 0 m < X X = L > F R R Q \ P L X T O [ O P X M A S E V [ @ K _ O _ V N T S ? < ? B G ^ F A H Q G X U R L c O K N H N M 7 < O J [ D _ U M Y S S _ V b K Y 6 R \ U X E _ F W P M M A [ P V R T _ C G V J Q = H O F Y D H ^ H Q X C U P N S ] W A W O E P O U U E \ > N V I P R C H J [ V P I Z F Z P G O N J J T K ? Y U K H O @ _ R ? X ] H W Q < T R ^ H T Y M T ] ^ K Q ? O X O S Z M P Y g R H d N S K N D \ = H K T B f X Y K \ G R [ K ^ Q X I R d Q Y X L X D Z S F H ^ P e Y h K Y N F Z B c D T \ J H J G J S H N R V J L Q J M M @ E R J W G ? J W N M @ N C ] H < G G U L _ ] D B M a B ] F K I W G D H Y T U T d ^ : S X A H L N L C ; A T @ V H _ Q S N K [ ` R L @ M S A L G V g X S T [ J Y H ^ G Q S L T M T O C I G @ X \ ? a F M P m [ U V Y Q T J Y K J < S 2 C E _ Q Y U I c U O d < F Y T Q R \ M U D ^ P H P Q J N T N Q L K K ? T H S \ L U P E Q I S N G O M > C A E H W J N P > K H P @ W X Y H U X G _ J I [ Z ? V M U Q W L F H _ F M O S G P P @ a W N R \ ] N a > Q V = L W R ` O ^ Z G D V a T Q T X F [ b F c R X H P Y R T Z O N D M H X > I D J L I = U S Q X Q H N X a \ G W X G Z I I 0 T P _ S a N S a S = \ U : X \ j _ @ O D K G > J Z I Z @ T J M C M R d ` V S T = S M S [ T O > R U q P K f < Q F U B K O T S R b h A M M Y 9 X C T J K a N H F T ? M ; J A O = H A V S V E \ T H E F K I T W F N Q K Z N 8 ` D O T F I I J R : < N R P R K R Q [ K c > N J I U T P R T M D = N N Q @ H X X L P X R L \ ] L F \ Q b V J N M T c M V W I I O 6 A K _ M ? Y V N K O F I C B S L _ R K R 8 L D K K W P [ V T E P ] ^ T W O b ; < i E Y G T G F L V D S J O Z L S L K E Q T P K 1 K Y O J G T U 0 U T A E S F C M ^ W E L I R _ Z M H 6 N 1 R V G D 4 L N K J ` ` C S W ] U W _ S o L d M V P E J O P T ? E @ E \ U O \ T V ? ` F K V L : [ F h O _ M U D W R 7 D O M \ L J A S H X N Q H T P P N V Q I [ N R Y I Q S O E Y O M V \ M L Q Z G J X W I L O P E M V N F J I c < D V O O H Q S ^ S D Y ? L ? O : I R K W Z B [ R N D R Q W Q Y @ T E b 5 M U T X L D X B O N D L U P J L V ? F c R F 9 Q H C H \ R ^ ` f O X J O Q Q ] ; ` C N R Y N Z \ @ H R G B I P P S a E K W ; 7 ? K Q X C Y > M A Y ; Q O U R W U ? J V _ @ E Q > F ^ S G P W K I Q K W W T Y O @ R K : M Z X P K R H U F E U C ] _ V e R K N ] X S J ; X W F a G C A < 8 C L L [ H V S W C B H [ B X M R > U O I P J B S O U V S ^ J C G W J R S V Q < < K T G O P C Z ^ Q X G S V > U L P @ Z E Z B U C M J X D O U C M Q \ G 9 W > Q Q H Q O U [ O W T L N T \ P F L [ L U R K V U H P N J S @ > L J S ? I D X P V Y Z Q j T T L J F 2 D ^ M X H U S V E F X @ C N L W T ] F Q P Y T I ^ V a U V > S Q j q k ^ \ C O M R W V G S Q @ R W O H P U K G Z T = G T V L I X _ O Z Y F F T H Q Z W M W ] F K J ] K T Q 8 c N J [ e P T O H U H D O E G C ? I Z K B X = W N Q B > ^ F H Y b H K M R Y < K O O R L U O Y ? O W W _ P T P M H S F [ O W ~! !G!  ~ r = L R Q Q J H _ T W @ R K b P Z D = R W D ; H U Q L ] H M Z N E D ^ H \ _ Y R Z G N ? D i > K d G [ J J j I V X E ] I Z L P L J K ] ` \ J U Z > T M P J B = K ? O ; ^ J U @ \ Q S L Z L = U \ E b B A S O W E ] 8 G T ` Q k!0# $8$ "  ~ ] J M > W H ? M G J < O M U K \ R R M N T I S E N I P I U B V Q T T L ` B T H G L d 5 U G N o O M O L M K O G H P N K P O F J [ Z B T \ Z j M Z D W L = I 7 X Q \ a : H P X A V I P P G Y T c ` J ? e O Q Q D S \ K F T b ~"R&D* (~$~!y ~ Y H \ [ V W E Z P ^ N Q L J T G M M I ` R P E G W B \ S R U ^ @ ^ H \ K F i V = R X ? R ] @ H E G M M G M L N R X J G 7 L V Y G O A E L P U W V W L Y P [ D a K X J K P T J R F L F I e P \ C Q W K Y I M P \ S ] Q H s! # (M- +~& "  ~ T ^ Y J W M ] L X M J J [ T D S E l X H Z H @ R N J [ O [ R Q B C = K a T K Y k P D I E A K T N X V Q W F T Y W P P Z H ^ f C N M C S \ 2 Q Q \ Z E W M A Y O S P M O K = K F V R C J [ O a _ S V W J M a T ] O J M K k ~"m&O)~) $L!~ a J R O B T H : _ [ [ L X U N _ ? ? C ` L S P R T R W a E X O V T A D R S S G T ` T a T _ 4 R Y Z F B Q J E 7 N P L Z O T S W Z Y D \ X Z M [ J W D c ; B N B H P N X K K [ \ K X > G R J > D Z N U E S W a ` ^ H ? M M k r! "~$]#~!~!  a b G E W Z @ W Z = Z E N V J N W T I Q Q J M D I C Q c H e X J W M N N B e O V J : 6 e L N : Y J Q S F O E H ^ D X 0 L W E H i _ C \ A ? Z L F O K J Z U R U L B L O S S P V J K V [ V L W = F O R I H O L B V \ V ? V X x ~! !I!! ~ q j X P T O W X T M L K I F T M P H c F G Q M ] L U K X B a Z N T \ Q F R ; L N @ G I [ G Q Z G Q B E C E S H N F c M V G N > O J E S R G _ 9 I B _ C B J H P G ? T V H W O Z = D U _ Q _ V ] Z M D L P H M : T X M Q > L J D b o l l A K I R N @ ^ F \ L L D G X C J D C ` M I N K O A N P O N @ G V T M S R [ @ = N L a N ^ P S O O Q [ Q B N a ; O a < M U A O E G D Q T [ N M I J E N P O U K K L K 3 J W Q f K N P U A G [ R @ N S P M O F i E G R B X Q P F F T F [ W P S C U V ; W M J G J I R \ _ ] = R \ W P M R R X N \ H J L S Q K V T I ? I L V A 9 R O L U H Y K [ S d H > M @ L M H O c U Z ] A R F D O K I K U F > a N I Y E ] G G O Q \ L Z R [ . J T [ B @ ; J E E V T \ : K F V H _ P D O X N Y Q Q [ P X T X ? R Y H @ : B f H R Q D O G X X i I E Z Q P G P O S M Y C G = ` E G \ T K N T V F \ B W o V B X P K C f K K M I _ b K V M Z O S R 3 Q 8 N N W B S F G Y C H V L g D d R T Z M = G G J A I S Q Q a S _ c = : J < c T W F N P [ W X e Z E ^ 4 S L P g Q P R ? P P N D C W [ I M Y T K _ h T H 9 9 D I R Y 7 O \ L N a H O Y i R ^ X R L _ P D H K E L ] O S T V \ W : I P Z d D C T R L H N L J Z _ T ` T K G N Q @ U L H Q Q N [ D C T M Z Q S R g I < b V S T K O M R P H E X W X N I Q M ] O d G R L T [ J M 8 O \ : K O Z a M \ S B _ H A Z [ S J H < [ B D S A F E T S _ H T P O C N M U U F H M G H O ] H ` M R M 4 ^ R 7 U J I S P G Q B W P @ N ] C U [ X P O A H 8 E S M D j B Q Q 5 G I b I D O _ V I H W D G [ K W L K A B T P O T D O ` G 8 K F R H L \ E ; H C F X Q T P Y D U L > U g F ] B < O J U Q ] Y @ T T ^ B C K U [ P P K Y S H P : P R G Q X X ? K N Q R P Q A W H T F S L O O K F M V _ R ^ R = [ Q ? @ O O F I F = H O S E L ] C : F U X M P J E T C b a T K I @ C c : S K O ] T L D @ C B _ J U O p X M O Q T S U ; Z O J E Y I V 9 O < ` M P P \ ; ^ M K Y Q Y O Q a F K : F M J Q S T X P M H K E S _ A I J U K M Q \ X E S L P P B W K [ B H [ U N O > Y I U P I E W V S [ W H M H X R N Z O M T M X E R = T I \ F C T L L > J Y Q Y M A Q Y A Q S Y A K B N R P Y R Q W \ P P H Q L A ^ R C J T Y S a V U P Y R ? P U H M [ Z Z U ^ U Z H D c o [ J c Y d V ` E R N Y Z C C K N \ G N > U \ ? F H N S V Q c I E P K ^ T W M F ] ` _ Q Y N K I I L S R > G Y I C S O I _ T = M T A ? ] X P Q ^ O ? 6 V ? M I H : O V _ M H O ^ Z F S V _ A i H Y Z P O Y . 6 J L M D U P H [ G J N I L S Q ] K Q I N > E W F K _ D Z R K < L K L Z X b R S G ] D G O ] K M U Y V S ` U F Y O S F E b ^ N Y U Y H T D J L I R F b I J Y T B Z 7 N N T T < E ? q J U M F B G U F Y L Q Q [ _ T T U E E X [ D T ? @ L W > [ D ] C Q R S ? G C _ I N Z M O c M H T L f H U ` O M D N 7 C [ < R Q K Z J K O Q N D H R W A R Z Z T S P I T b H V T ] C Y G Y a Y M G Y H d M P F Q > Z H W i M E _ W O L J Z I O F N ] T X [ Y O F Q 9 a f C I J [ I H P J ` L R U O V _ A Z R S I Z N @ D D N Q U [ R E J M Q ] K ? N W K N B ^ Y M F W Y ^ P R T f P V M R H d J R a ^ R Q G a \ U < @ G Y M T Y Q N M Y Q M ^ I A K a P [ [ X P B S J K R N I J I @ C V S L G L T P O < F X a Y N R ^ Y @ T f 9 P Y d P N O F T M e O 8 T I T I C G A : ? N K U U F O C J B X T D I F Z Q Q W H L U W L _ J S L H 5 ; E O ? L I O H = V P J O 8 N Q S U K R B ? I N Q W A a X I Q C @ L T U K R Q W X U N W M T W D @ U O L F S P N ] K E \ M D T H K U E ] R J F L P D U X T < L ? b C P = [ V K D A T I M I Y K G N P R E W J ^ Y G Z 5 ^ U C Q O J T L N D X < Q P @ [ 9 Z O N @ L ` K D S B K ? V W F B Y P \ ^ N U ] W T R S M ; > L W _ Z M U H A U W W E O H \ ^ \ C P T S N T @ : P H S T Z Q Y E I U M U K Q L 9 ^ W Q E Y d T Q U P T > \ F N H Y Q R F E E L R L I O A O i ` C F S J C N a M [ P S L E T @ T B S W A \ [ \ P L S O X : > < N Y ^ U A G E O ` ^ R T H R R G H P F H M 7 I \ D = P L Q 4 M O T S \ J C P J Z W A E @ R F E N ^ U C N ? W \ J K O M Q H K I Q P P O ] [ R G P V T m N N K Q E D M U O \ U T V M = [ A L Z \ K Y B W H P G A M ^ U ^ S A S L U M D O F Q T H I I X O P X L Z B H X J S ^ E N E Y ^ O I K V < K L N Q J M @ Q L N \ ] C B ` \ L I R E C J W I D C H @ = F M [ R W S P 8 L K E E V O Z I O X T D ` < P I > N ? H E L I D I O X S C P Q P H J X J G A M O O V J K c c W L H G L I S U 6 V ? Q R N H = L K P ` ] R K M M < N S A T C Q F > R \ O C R K I V P = U J ] T _ M ^ S T T E J G S M R _ P Q S V P G M M Y E F K Z J S Y L Q G P _ P S V H @ P D O O P I S C N H O V E U Q Q M O N W V : Q K S U Q K L E D M E T ^ O I S E N L H E L N ` Q S H P [ L B ^ b ? J Z C F H I U W b D B I S J W G G I Z a Y K _ W U O > R H V K K G X N U N 5 G L < X O E O R U Z W Q c _ E T J H S R L D F G > S W P U F G @ R > b V U @ S G E O D N Y K M g L N K M O K L T 2 R Y U N : W P W H I S F N Q M D F J W V T O K @ @ Q V @ L M ^ F R A < X K J S A = Q D I L ? Z E R Y I F X Q E J S O B Z H C A Q L Q T Y M ^ T U L O L T P N X O Q M D U A ` U K A T M V K P B I V _ M X R O L @ N M X U 6 N [ ? H A N L T Z N V X T ? S I < K T J L C J P : W N D Q S X H H J D J b T f