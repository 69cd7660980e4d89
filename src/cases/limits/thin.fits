SIMPLE  =                    T                                                  BITPIX  =                   16                                                  NAXIS   =                    2                                                  NAXIS1  =                   96                                                  NAXIS2  =                   72                                                  EXPTIME =                  600                                                  DATE-OBS= '2027-01-07T00:10:01'                                                 END                                                                                                                                                                                                                                                                                                                                                                                                                                                                                                                                                                                                                                                                                                                                                                                                                                                                                                                                                                                                                                                                                                                                                                                                                                                                                                                                                                                                                                                                                                                                                                                                                                                                                                                                                                                                                                                                                                                                                                                                                                                                                                                                                                                                                                                                                                                                                                                                              T Q S L B L X \ J Q J V X G T L V R O W P S J I H K P O N R Q \ O M P K P J N N I W L < V D O X K O N _ I G O C T ? O E L I H \ I M M D K D \ E M ] \ E ? P L O Y D P F K O X Q G R [ R I D = O L W N K M L a S D O O Q W F Y Z O B [ [ U M N E W P Q R O M P T R I N b [ X T @ [ R O J @ P F K M O G T L U S I c O C S J N V @ O T V \ P T P S T U N I H ] P G K M Y R A H U L X Q P D b R L B G R T P U W F T U K D H ? L L O N B l P L P L M [ U X H X P D Q L T V O L D U I G N F W N V Q U E S R F T I K H ` F F S V O O ^ T V = O R O M H L N R O J K L O J N P W N X [ Q ] R [ L W T i S L Q \ V Q S O \ \ X R M S K N B W B C I K H E X Q T R J U R Y Q X S K @ J A J S M K K B H A V K T S Z S Q Q S S I Z K X O R ? K F M R _ K S K X [ W F @ E F J Z N J L ] N W I H X K _ C R U F R O M O S I R T H F H T F T D U G T @ R V I Q E J T H K J L Q Q T O W Q V B L P > R U O V P P N U I V T U C P ? ? Y Y Q Y M J U M E L ; D D Q Q H ? Y L J I J I I O P O M O B O [ Q W F T S C J W T K E R H I M Q Q Z ` Y ] Q V O W N B [ L M K [ L N F Q B H X V R F G @ U C J H C U \ B X M R F S T Q A I N F Y R X P T L C D T R C L ` Z [ F B T O Q ] N X @ G A K Z G O F M N N J \ Q T E B B N F V T W Q ; M R F Y K A H [ N > L Z W U J O J M V W G H T O E Z U J [ L C S I Q N Y J J C I P R [ \ H L J C T S V ] X Q Z I Z J D L X L H P I T J N D P W W A N P O K P I R B Z K E E Z G O N G G M U V R A L W L N R N F W R K O S J E T O J O G U Y D ^ L K J R G G G P Q T [ B J O W D Y K ? K K [ R I W O @ O Q L a X D B X L O T B Q d J U M N D ` O K J E R N S [ T S B N G B F W M S D U I K c ] L T X T J P X X J I T Q E Q P V H W N M P P S M K i U B I N K D _ N V T = W C E L W U R [ M G S M P T S J H T K P U L Y M V Q G M P b T G Z Z H Q M J M M e D S Q U I T I K ; V Q S Q ] O T K Q J S b : I E Q T G I @ d T M I D S G T X N E Y X J Q V N Q Y Z I b P B O [ X J Z G Q I J W N W D T O K M U U M N W B S N N S O G D R N O M > > P F M R Z W M T O @ W O S Y N Q W G Z D J D F Y W S H F G M K Q [ Q N K T K A W Y S X D R Z H O G J R K P Z b E Y P R I O [ N P P S M S U P U Q Q K [ K N G K E L @ J J ^ K [ ] I I \ K ` K V K X X B ^ S A Q A S S I F J J X X \ D F L O X J M A T U M Z A S O ^ X U Q Y U m Z R J J Q U V ] E O U R ] G O R : J @ Z O M J F T ^ \ ` Z T J _ U P V K F P J \ b = L P U R N T ] V G P P Z P ^ v ~ t h R S X T I S \ I E O X T W O X B R H O F Q I G N K Y N R O U D R U f ~! !  ~ Y ^ A : U G Q M _ K H K E J O P H E \ N I V V I @ S P J O N S G Q S N b H T V Y N [ N ? G H Y ? T L J T R ~" "~" !  ` _ K 7 O U R M P M D U X P U R B E T X : V Q L S R N Q > L P L r! # % $ !~ ~ O O O S V G V W D K Z P B T N X S H E C M ^ M W S K O @ Z K E ` K P O X L H N X T \ K L U E W P E S [ ~"V' + (A# !  a J H D K D G H P J B R U H R U V Q Q U H T K V N F T G W V T ~# )~0~,~% !  c X G C T E N K R N F T G V K M c N I W O T Q J F ^ L N L H Q ? c I N K ] S H O L J Q S G Q O Q f W Q! $7-~6 0 & !' b S \ O N Z J K D V R M N O Q O [ L = R E I T I > > J O I I J ~$P/6:w4~'~!~ k J U I U S Q R V N K F R O O G H N K T \ I K I M E R \ J ] D Q : O G P P P K O A Z R [ Q Q P K X c [ ~$ ,~4H/ %9!  a Q M 8 K D Y N K O E K H ^ N O T X T D M U G \ L M W N T W d ~#$+~3 /~& !X b [ b L O ` I K P O d W U Y I P N R N W H S N L x ~ ~ n Q P O ] J L N O O P A T I M T K N = U R R O ] ~!~% (~&~"X ~ c A R [ Q X X O ` T Q V F T U P R Q D C F N U Q I S N G L F G {!3$ &~%~"  ~ P C E D R [ Z Q Q \ B N W K L L ] ` V Q T J f ~!~# "~!X } V Q H V V L G H K H U U L S L T R Z Z G R L Q ~!k" !~ ~ W N T B U S \ B L P G L S O I M T N R B O [ U U Q W M M J P T \ T ~! !L!  ~ U R P S M K R Z L R O B P L L S W W P O Y Y [ e!p%J* )~$/!  b S I U N P O N Q O A Y J S N R ` N Y V N D V W ^ p d \ P I P N Q L I b G ^ P B Q I D E ] R H T M U I Y F R N Z H V G d S \ e i k P K H Q [ M P X E Q P U I K Q M F I V R ] H Q _ ~"[)N3 1 '~!~ ^ ] H D L L N L F Y V ` K T G V 9 @ U \ _ R P X [ W P V Q Q O U N Q Z L O [ A N R U ] I I K O S C U E E l G K Z F Y X T O _ D P [ O K W Y F Q N [ S _ T U M M S I P Q J O S P C d t",( 0 .~&~!u n ^ K E [ [ @ W K ^ M F P = L ` K R X Q O K D B Y P K I Q H ] a @ R B = A H R J T P U ] [ G G L ^ U R J H [ E F M H K X K I H H N [ _ D N \ Q K O U E R M I R ` L S S P I F L J O ]! #f&~& "~!  Y I O L R M U a S J X Q L V M I L ? ] \ T U L L C O @ U c F M K K R A H P E P b P X Q F ] L U X ? _ I L R W I M F R O X L G A @ W S K A O Y @ X M S D I K Q R \ Q F J Z O V K Z O ^ q! !Z!= ~ S E M M P ` G L P J L M F W K S E I M W P R D S I M ` W G H V J > S = L R K P Y C U M \ K N Y B K Y O C = A K W T ? I A E J O P @ U Q K O B D K M G J Z N X T S X P F A ; O S [ S E ^ P _ c e U O V K E T X K S H T P I Q N D O L Y C Z R W @ F S H N : V P O Y O A L G K E H [ G a R M L V V S D S M = X K F b O K ^ ] J V K D Y H B W S B J T U X > [ D ^ Q Z O L K T M I O _ I A M R H O I T K C V L O W U U S M S U J N S O [ C X L X X I X V Y U O M T N L N L J 6 E S U O T P Y U W K M U T E T \ b J D J J S P O W Z N Y G I S K L J = M J V S L F L ; P F T S J T O L ] S P V J M K U X U L B N W R G X S T X B H a U H O L P B Z T Q Y I \ H M R O M J S R I T M Y ] O Q L I M S I V \ Z Q Q U G T U U O W I N N O J V L 9 Q P K L P H Z X R P N C X F L U Z X \ Y X C M S G O b I X I S B R O J G K N P H N E H E W P M G S H V Q Q S ; W U R O O R G C P U ] Q L L P V H P E F ] I T F E G P L N M X N Z E K X K F ? M H G T O B N Q L L 6 T [ T J S 8 N J ? R T V V N R W T I X N R U g R J T Q Q O ? E I N P H Y U H G L L N W G Y P Z I H F O f Q M N = H N D R H P a ^ I K N P S Q E J L L F U I O N L E X Q S Z K R T Y V E > ` [ R Y I X J P K L [ H T Z U T K F M W Q H C R W R K L L X N J f M K Q Y U e N Q X W G U O N ] P S L H Y N K E O I M \ R I I A T R N E ] L L I M L O I W ] P M K P U J K J V W G P [ P H C X E H N K K A G C M 8 A Z P Q M S b X M O K Q O J R U c V D [ I Q V R J L V I D U R U P E R H N _ _ M V M V K M W R H E G ] A G K A I X @ I N A J B J P V Z V V P C J Q H V T I P T R M M < H S J U O L U M R ] S O L N X H N S V U Y Q X W F T V H M Z M U O Z C N F E C K \ G U I G L I U O I \ = L J G W O K N P D S Q V R P G D N I X L O 5 R X X ] D K Y [ X M M R C S Q X M \ C K N R Q W Q T P U W Y D V M U D R U R N G Q M P L J I _ ] L Q X ? W K H S L N P H U F V b O H S Q J L L I T P H @ X \ B A N ? [ N I @ M G E L I V > B K T K N ^ O \ U Y H J U E T O U W O _ R Q R b G P O X F S Y U V F F T U S J T T U P U Y [ M T I U J P Y Y M R P D U E H U E X C O Q \ X G @ E T M N U O G M _ M J O L T ^ Q W C K A : Q P ` M Y Z Y L S Y U N ; \ U W Y V O @ G U L Y O F _ X M L H ] H M O C M U E Q V T O V L F W T O ; N T Q T M R O V Y F T N V M Q K N P E M I R Q Q K G Z M F N U N F R M A W ] O F R A M > K J L T J T C X R @ Z J L Q \ K J D E B ? F B J N U L A F T J _ H G S [ \ Z Z O ] a F W N L N O O U L Q N S Z U Q E X I Q R E E I F J J P L T B R V R Y P L G X A M F F N R H ; I U ] I K S a R G N J Q N Q D H R > S K J [ P O I I H L C X A S K E L T G F C ] I G T H H G P O U O > H c Y R ? M M P I ^ X N X F M [ U X M L L P I V O A G Z E < D X J K F T W > L S L D P E Z L B R V O G Q I L Y I M Q M I a R L Q L W M N Q W @ ? T P G F T 6 M P W E N O M Q R P N R E B W P T P J H G F H L M K P L K N i [ [ K H T J J U S L [ W P Q H S N V E N O S I M Z Y F Q c I L O L E K a ^ S Q M V G Y Q M R X R G R R R @ ] N O G N Q U R H K K Q K G X C C O P S C b O Q R F T M R M Y Y R V X U T R G J O 5 F R K U T P J @ G T P D V L L \ X O U J H I N G U : P = X M M Y a D K ] K P = A O W R Z M N R R ^ J I M M O J B I B = L N K X a V f M N \ J P M = O L L T T K L Y J U N O D H S V ` B M S P Q H T X V A Y L A ] M J F V D I S J P V [ I Q P U T M = M U W J 8 U T W O E D Y \ L P G Q W T R P S K N I E J I U R @ K K R S P N P D M L T B O Y R M N V : K U X ; M S S D N G M W N P X K W T T T T I S M T H R R P _ W ] M R _ V W O M M Q ] _ T F S G Q Q C Y L \ M P H F P H Y D O O V I R L Q U O M C = O F O 2 D B Y S L M S M E J L S L F K Q Y M Z \ L b Y F P S L [ F M O J J N X E V Z [ A N M N [ L N D X L A Q @ J R M A B U N S N Z T F W [ O E E R R F T M J W Y ] S E I [ P ` K K J S Y J C P E P G I W N [ S K ^ E R N R B J Q ? T \ S K M \ K J R U X R R R V G R K F R S N Y Q E E M T F V D Y H H A P N = B Z K E T X S M R H O O O K N O [ [ J Q P P M [ M J T N b O U F @ X U O Z P J H ] [ B V X I J ^ K T G I Z E L V S L R C T W f [ J S a O P F O B I M N Y I \ M I P O K U O K M Q N K M O P ^ V B E R \ J J S I W U K D P D R K Q a ] R d { ~ ] J I Z N Q V L C K W M X G [ ? L d F I J B O I U K R Z \ P P H F B U P I T X K V V N O O M F L _ @ @ P h S X ] T X Y U M X Q [ E P K N C M O U V L D Z L ] O W W B W I E W G X K K Q [ ~!3" !~!  y T P U M Q U L P I N G R > D ` L O K [ J U = U K U F H I O K W L K Q N P J K ` R [ N U P U O S J Q Q W N F \ P O D R S X N T K L V P E B H K C I U I U H T N U H O M S S J R O F ] e!<$ ' & "] ~ e ? B c O Z H N Y e ` N D ` H O L I Z R J L C O N V C X L O C C T A S V F X T O S Z M Z J W I I S R W \ > I W M X W V K O M H H O X S M L J U H U M S E Q I L Z K J E < Q Q [ S B q!~&[+")~$ !  \ R P @ D N ] ^ Q K S G T L G Z R S E W R U K D N a I R J S G A D L W I _ S \ O T K [ H @ I \ _ j ; J L K H X O Q R M P X R 9 L S O V I C L R \ Q X S T O M : L X W T G M Z e ^ X y!~% ) ( #  ~ ^ R R E D \ Z [ W G Q P S Y ? D T M G H U X Q P M E X e L D Y O \ U D S Y x ~ ~ o Y N P U N R O H X V K O T K J Q G L H V G X V M N X D X U O T J O J F B L M K [ S Q N K G 9 U ] e ~" #Z# !s ~ T Z O W H L X P L C Y M F R W E _ @ [ X U G M [ L L \ G S G L K B J E T ~!~"~"~!0 y L H Y X J T ] C S _ O F L M \ ^ _ V R @ N L R Q D Q O R H L _ R X L L K U R J d b P ] R T M N G j ~! !  r O V L S J Z V S O K M J V L Q V S N M Q Q C F ? ] G H U C K L X X R M V u!~%Q)~(~#~!  h Q V O G C H P P C ] I S N N W S L M F _ = ] O J S A L I P N R V I X X K G I L Q W S K @ X R H b S [ ] ] K J R [ U N N V Y R P U K K N @ G U _ N > P N I Q G C N U \ O S O T N K ~"~)E0~.U& !H a S M I F L T O ^ J S V T U Z B M S Q [ V L E F Q R U C N L F H W I V ? K R N J S V L ` K P D L d J I P O Q [ F V ? O V S F S J W ] Z I R Y K P J ? G R X R Q P J V Q X V T Q R M z" '1-~+~% !  ` P F A M G Q P V T ? U @ L ` S E M L V @ Q [ [ X I O M P T O L R H Y V X O ^ M S = P L P P T R C W C Q H I J E Q K O Y S U K Z W L V K E T H N H V [ X S A I T V Y U K 4 X Q I U Y! # %.$t"  ~ a C b M Q W O ^ N J H U ? I S L T L X U M [ U m ~ d c b Z U B ; D P Q R R S A ? N M K Y ] W N T X T C F Q V C G C N S J G N U T B Q F O G J R T \ A A N Z J K P N T K G J K J R [ K h ~! !  ~ [ P W G X = _ F R O H P S [ S Q N U B P H M g ~!:" !~ ~ V c S @ W P K W ] S R @ H M P B O S F K N W D B G M Q O J Z O B N c S K X S J V F ? M V R F ] V T ` O D I M E G ^ I G X I K K U Y b [ M V V T J C ? X M H N ? W T _ U N O Z M M J S i!~$r']% "  ~ N M S E [ E O @ P P T K N P H L T N H 9 D Q P H N M V C X R O ] \ Z I N R N U a K M T X L L ] N K I T J H S [ I Q E K M C M G J L M P L K G E Z O Q Q R K ^ S S J 8 Q : K A O Z a ~"~) -~* #~!  V Q I O O N Z T O J I F A \ > O L P L P T \ @ @ Q D J X K C H N O O N e K I I [ N Y U N M a K D D B O K Y J Q D L N I R I K T Y @ I \ E E Z G S L = [ O P Z P K U N O V \ U M L 9 ~"~( - )~#` ~ k K D M Z a S D [ Z B ] M L N S N S N S P P T I L D N F R N Y O W L G L P U C T F N O K R G R L N X O Q I I \ W M \ F U R H N Y M S G Y R V W L F B M ^ C F N \ N R R U U U M Z K y!C#~%~$]!~ w ` P R Q K Q S X P D E O \ K @ S Y E I T W T R C O O e X O L Q S P G T S T N P I L R R : O Q S : F M S E K M N H Y X J S Q I O R S > T M W G M I X J K R W F H P C X H P G Y T T F M u!'!G!  ~ [ ^ J ^ ] N K G [ U K Z M W P U S U O S L N E Q L B = M M N G P K W O ` P H ^ P @ O A Z D P K W R D b B J I M O R _ T Q J K F P P N ^ T T N B P Y L T I O I Y N J T J G U O [ W I J L O h p e U \ P L _ R E F R U O N @ N N V _ K L J Q R X _ W I K S L P B [ X X Q [ P T L R Q T P R A P I Z C J @ @ Z J M L D D G V V Q V P b W I R S [ Z Y H M M N M W N H C > U J M S O T M I L \ V h J W [ R \ A G V M M F W K I U Q N N @ K R J c ; X I U T S C R I O R K Q L E L G N Q O L R < P c P D I S F J K E X N K P M E P X Y X G I S M W Y S Q C _ G Y I I P Y U I X T ` I V A C A C O O D L U P W K G \ R N Q J M B V L O M L Q T ? K @ M F K P R S A Y R T I E D H F N P W ? Y ^ N ^ U T U M N Z J N S R Y N H L < ; Z M N N W X F Q Z K G K I Y M [ X N R P U R J Y Z A H J N _ Q N S I O Q X L ? T P G Z Y _ T R V B X V L J K A H E B P C L H N J L ] Q V R T W \ S M O X C Q F 6 [ Y E N Z L \ S L E L J P Q G Q I M T C S ` P > A N U Q H J O C @ E S N S e T J N K R F D Q d T E F X _ N Q M \ Z N Y H _ L E T P Q S I H R S S M ? I ] O N G R P T E X L @ P Q O K T W L G Q R E N N Q J G R L V Y H G L E L Y P U U P K D X T H P L R [ V P T = E K S P Q R J > U V W F J G Y Y U ^ P T ` L ? P M N @ N V R M J I S V Q P G N M N K R ^ W V E T G S G G S S d Q Z S Q I N U M ` O Z Q ` R V T H T O a X \ R L M M L L Q T W W J V T X > Q B K T S Q M P Y Q ? V K R U D Q R P P X L @ K I N \ M N P G L K ` M V O K O Q F W P R C P R ` N I P \ O F V K X Q I C F T T A S V U T L P U W U J Q J J F S X K O [ H W P Q G = K N O L R Q X R J R E H K H F R H ; I K O H @ K M M V U S A K S O C S H Q P H I Q I K S H I J Y M Q R U W 9 I H J H I A M H R G T ` S O N J V G L X O S F G R R L K P R Z R N H T F P S L ^ X N K M I F U I Z J M L R K S F T C Q T J O I N D J J H Q X 6 Y T L [ M S R C P [ W T O N I M S W M I O B E G R T J K N G O R M c R O S R Y M H K K W A Z M G E K = V [ G S < K K N N K P Q D L K P J T I F [ O ? R O Q B Q F E @ F F M W O M Q ? S H G ] V U J X P J F U W M E I G D X P G H C I H U W G K V J E J L Q N N Q H T J O F J [ W T M Z d X ] W R R H H N I R @ B V H O Y H F I Q M S P Q F N E T Q D I N L M I K V L U U W ] J e N ^ O T I G T V X L O Q F P I H H ] D F W H f ? F Z [ I X P J E C K O M ] S W A S O V S O W G U R W [ T J N ? N = G M R N H V ? E T D ? W O D Q Q U S J X S [ V M P T V X L S X T L N K E O P Z _ L @ Y R L V M L L H I X R S M O Z I K G Q E G H N ? J R X S U Q S U P T T b M I S O S M C O L S H H J M P I ] V I M U S O Q W Q H P M [ U N U G D P L U Z S J G M T [ P G S S R U O Q L M W P H C T R P L T T R N C [ L K J T N _ Z B Q [ D R S Y F H \ ] G b O O O Q B J Z R Q H \ I P O @ I \ U I