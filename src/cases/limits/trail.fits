SIMPLE  =                    T                                                  BITPIX  =                   16                                                  NAXIS   =                    2                                                  NAXIS1  =                   96                                                  NAXIS2  =                   72                                                  EXPTIME =                  600                                                  DATE-OBS= '2027-01-07T01:00:26'                                                 END                                                                                                                                                                                                                                                                                                                                                                                                                                                                                                                                                                                                                                                                                                                                                                                                                                                                                                                                                                                                                                                                                                                                                                                                                                                                                                                                                                                                                                                                                                                                                                                                                                                                                                                                                                                                                                                                                                                                                                                                                                                                                                                                                                                                                                                                                                                                                                                                              R M e R f K [ N T ; P P K R > H D M O T _ M U ; S N b G Q T @ M E X T L Y T H H F M M P P K Q Q N Q U H L G B P A V @ V Q Y V O F Q R H U W a P O N W J Q _ R Q U F T S Y G > [ O O N A B S I O R M D D I U J P S N O I O X S W Q M R R G H U M Q L E N T _ F P Q L M K I M Z P F > a K M O L F U Q R E P G S c W X P P R S ] P M S L S K G W Z ` O O Z Q I H I R Z G W [ I P ^ Z W N @ F K O M ] S N M L Q Z L L P P T Z I O \ R U ] F R H ? L Z X S F M 3 V E M G U M M P I J [ J S Z F H K U T P Z O Q H Q A J W T U W Z = W H b N L b V [ W S V P R Y T G S N P B = H H M K W U X ? L P B H M S R R \ b I L N R W M L O X O P Q I P H J ^ P _ M A V Z [ K N M M Y D N U D [ I X U L F I 7 P O T H X Q Q T Q O D E V ? N N B T X T L V F R B N V P D K Q U Z K M V O B > B O X U R J L F P R W _ S M F X R F [ V L L W L R F d I O E F L V O K F ] F V I J L M K P Q H J X T D \ Q M N M I S R O N P A I G O ? S S R M L X M J ] [ M Q N O I H J O P M Y N R Y T V J F S J J T R V T X F U W I P T U B C W G S N P ] K W W K J M Q @ X < I \ Z G G W U R < C \ N P L L P H V [ M B U [ G _ S F Q E G B X Y V W ? R Y R T P V R M G E N G P S K M U W V V B P [ Q Q @ F G S Q ] R R [ H I S D c L S Q H V a E R J X K L D P F e P L Q M K D K P G T C C I W H L P I _ O P N K V U C U M K H H L I I F Y F M M Q W F V ^ Q P T L M O Y D [ C P F U P C @ [ U ^ M Q L U P K M W O X W M N L O K O L O O I W L = O G W X Z R @ H E P X A R U L J T L ] R J P D O G D U J O C L P D N W V W J U T I X @ h C E M N P a P Z D Q Z @ U > a V Q T O F O M W \ N ; I Z M Z I J G P Y X H _ D N L ? Z B R H L a E X F V H U [ U ? L L \ S W I W K M M S F R R X I _ I T Z ; K H T Q T H k U L O [ C I G N V S P M G T P I G C Q B H N W T > O T R R S L @ G J D Q M H S e Z Y J E H i K ^ S U a @ W F b S M E Q R F Z [ O T W M J J R i ` f L X J Y L B N I A S Y J X V I P I S S A c N V V B W T B P P M D E Q N C P T R H S S N L O W O Q I K I R P [ w ~ ~ ~ S S U N V P M R J H H W V I X V H [ Q H G M C D E P O W H V F F Q Q g ~ ~ ~ ~ l I R H T Z L M I H D T O G L O Q J L M C O A _ W W F B Y Q K ? Y G M T K Y F J N K N ^ _ X R P J Q M [ j s! !L!= ~ q a O N C L G M Y L M H B G Y K I T H ? R P T H ] T T U U N O ] P |!#" " !E ~ N T Q O M M X \ T X N N T P U \ Y W E M U Q F S S H N C J P P U M E @ K c R P T B S K G L Q H L M O V [ ~!~#{#~"~!  u P L K P Z G V Z Z M U D N a V I K _ _ ? O I L K J P K > P S T ~!~$ & $h!~ ~ d A F < L R B J F L S S U X S U _ J L V N E S F D J K ^ F G E I X M R K A N X K X N H X a X F I \ H Y ~"5& )E'~#~!" f b J M N S X I U 9 W F N L H K M Q L N T I T Q R J S H O Y O ~"~&~,g+~& !~ ~ L I G J W I Z O ^ O S G N [ b @ N F A C D A J ` S X > O M L E L P L H L N R T M H 8 N J K _ O < U V ~"b'~.~/I(~"~ ~ b [ K T F P Q R J O ` Q ^ ] O N S P K O G R J [ V B W k J S ~"@(I1A4 -?$~!+ [ G O H M S O b I T F O B \ R Z \ M O ? I P c ~ ~ ~ M G U T W X N P Q P C O Q ^ I H W O D Q R N Z P n!~'(0B5~/~& !~ t Q = [ V ; M I H J K P G J P D F S S N ] K D = F L M X b @ y!n&D0Y8^3~(~"W ~ N P N Z W G Z E C X R > X L F T D S N G ` ~!G!~!  ~ Q U D X T R H ] ] P @ P R F Q R E M C P F P O _! $ ,=4~2X) "~ ~ K N Q > G C S ? G B Z M [ S M O O W K ] D J L T @ E N J > K ~#/*:4 4 +~#~!  Z R L S W T H T M b S H M V L O L N C U u!$"~$ # !~ ~ T S M J T B L U R L P M ` M _ C I I W L T J N x" &^,~.~) #B!  Q Q T C T Q M U K N N D F K I W K K R R A U S S I L N P D P c!,$~+ . )~#~!  Y H I M L P N U T P B ? M S K R S O C R ~!U$j(`( $h!~ ~ J G \ K L Q J G X H E U W V J E V S T O L N a ~"G%~( &S# !  Y X K H U R G P O E Z J V F F Q P \ F Q S I R h O T N A I M Z ~!~$|&~&E#6!  d J M Y V J K K W W T Y M : K S R K S Y i!V%E, / *j$/!  X T R V Q I T Y P I L T O T Q S L B L X \ J R Z ~" # # !~ ~ c P W P S J I H K P O N R Q \ O M P K P J N N I W L < V D O Y S ~!?"}"}!~ ~ V V ? O E L I H \ I M M D K D \ E M ] ] T! $ +~2~0~'~"= ~ O P X Q G R [ R I D = O L W N K M L a S D O Q b ~! !5!  ~ K \ [ U M N E W P Q R O M P T R I N b [ X T @ [ R O J @ P F K N W l ~!  ~ ~ S e O C S J N V @ O T V \ P T P S T U O N ~"j'~/u1A*v#~!  M H U L X Q P D b R L B G R T P U W F T U K D J G f v s _ F l P L P L M [ U X H X P D Q L T V O L D U I G N F W N V Q U E T V S p b Y L a F F S V O O ^ T V = O R O M H L N R P \! #~) ,Z)~$ !2 f Y [ Q ] R [ L W T i S L Q \ V Q S O \ \ X R M T N S H Z C C I K H E X Q T R J U R Y Q X S K @ J A J S M K K B H A V K T S Z U T U V T I Z K X O R ? K F M R _ K S K X [ W F @ I l!>#~& %~#)!; l Y I H X K _ C R U F R O M O S I R T H F H T F T E V H T A R V I Q E J T H K J L Q Q T O W Q V B L P > R U O V P P N U I V T U C P @ ? Y Y Q Y M J U M E L ; D D Q Q H ? Y L J J P x! ")"~!~!  i E O [ Q W F T S C J W T K E R H I M Q Q Z ` Y ] Q V O W N B [ L M K [ L N F Q B H X V R F G @ U C J H C U \ B X M R F S T Q A I N F Y R X P T L C D T R C L ` Z [ F B T O Q ] N X F h ~! !  ~ ^ H N N N J \ Q T E B B N F V T W Q ; M R F Y K A H [ N > L Z W U J O J M V W G H T O E Z U J [ L C S I Q N Y J J C I P R [ \ H L J C T S V ] X Q Z I Z J D L X L H P I T J N D P W W D \ m m [ V J R B Z K E E Z G O N G G M U V R A L W L N R N F W R K O S J E T O J O G U Y D ^ L K J R G G G P Q T [ B J O W D Y K ? K K [ R I W O @ O Q L a X D B X L O T B Q d J U M N D ` O K K G U R W \ T S B N G B F W M S D U I K c ] L T X T J P X X J I T Q E Q P V H W N M P P S M K i U B I N K D _ N V T = W C E L W U R [ M G S M P T S J H T K P U L Y M V Q G M P b T G Z Z H Q M J M M e E T Q U I T I K ; V Q S Q ] O T K Q J S b : I E Q T G I @ d T M I D S G T X N E Y X J Q V N Q Y Z I b P B O [ X J Z G Q I J W N W D T O K M U U M N W B S N N S O G D R N O M > > P F M R Z W M T O @ W O S Y N Q W G Z D J D F Y W S H F G M K Q [ Q N K T K A W Y S X D R Z H O G J R K P Z b E Y P R I O [ N P P S M S U P U Q Q K [ K N G K E L @ J J ^ K [ ] I I \ K ` J U I T U A ^ S A Q A S S I F J J X X \ D F L O X J M A T U M Z A S O ^ X U P X O b R O J J Q U V ] E O U R ] G O R : J @ Z O M J F T ^ \ ` Z T J _ U P V K F P J \ b = L P U R N T ] V G P P Z O R L D F V P S X T I S \ I E O X T W O X B R H O F Q I G N K Y N R O U D R R N T I S ^ Q ^ A : U G Q M _ K H K E J O P H E \ N I V V I @ S P J O N S G Q S N b H T V Y N [ N ? G H Y ? T L J S D ? W J F I H ^ K 7 O U R M P M D U X P U R B E T X : V Q L S R N Q > L P K Y U U W O N M K N O S V G V W D K Z P B T N X S H E C M ^ M W S K O @ Z K E ` K P O X L H N X T \ K L U E W P E S W T T N O P S \ Y J H D K D G H P J B R U H R U V Q Q U H T K V N F T G W V P U P S Y E L K S W G C T E N K R N F T G V K M c N I W O T Q J F ^ L N L H Q ? c I N K ] S H O L J Q S G Q O Q f W I P L I Q L V P R R \ O N Z J K D V R M N O Q O [ L = R E I T I > > J O I I C E P R a T G S R I U I U S Q R V N K F R O O G H N K T \ I K I K B N Z J ] D Q : O G P P P K O A Z R [ Q Q P K X c T P Y G O P K P S Q M 8 K D Y N K O E K H ^ N O T X T D M U G \ L M W N T W ^ T H _ R ] a ] P Z b L O ` I K P O d W U Y I P N R N W H S M E S U P Q L P O ] J L N O O P A T I M T K N = U R R O Z U F 0 I N G C \ A R [ Q X X O ` T Q V F T U P R Q D C F N U Q I S N G L F F Z D C J e L b J C E D R [ Z Q Q \ B N W K L L ] ` V Q T J ^ V Q Z L V M Q Q H V V L G H K H U U L S L T R Z Z G R L G X U P N I H M T B U S \ B L P G L S O I M T N R B O [ U U Q W M M J P T \ P U V O O P J Q P S M K R Z L R O B P L L S W W P O Y Y Y H O R I W M @ P R I U N P O N Q O A Y J S N R ` N Y V N D U P G J I R O I P N Q L I b G ^ P B Q I D E ] R H T M U I Y F R N Z H V G d R Y Y V \ K J H Q [ M P X E Q P U I K Q M F I V R ] H Q \ V J I X D S M @ [ H D L L N L F Y V ` K T G V 9 @ U \ _ R P X Y U O V Q Q O U N Q Z L O [ A N R U ] I I K O S C U E E l G K [ G Y X T O _ C O Z O K W Y F Q N [ S _ T U M M S I P Q J O S P C b G T E R M X G Q ] K E [ [ @ W K ^ M F P = L ` K R X Q O K D B Y P K I Q H ] a @ R B = A H R J T P U ] [ G G L ^ U R J H [ F I R N P Z L I H H N [ _ D N \ Q K O U E R M I R ` L S S P I F L J O K Q N N L F R N H O L R M U a S J X Q L V M I L ? ] \ T U L L C O @ U c F M K K R A H P E P b P X Q F ] L U X ? _ I L R W J U ^ | s k P G A @ W S K A O Y @ X M S D I K Q R \ Q F J Z O V K Z O [ P I E B N ? C L M P ` G L P J L M F W K S E I M W P R D S I M ` W G H V J > S = L R K P Y C U M \ K N Y B K Y O C = A K Z i ~! !  ~ k U P @ U Q K O B D K M G J Z N X T S X P F A ; O S [ S E ^ N R K N L M V K E T X K S H T P I Q N D O L Y C Z R W @ F S H N : V P O Y O A L G K E H [ G a R M L V V S D S M = X K F f n! " "~" !  r I Z H B W S B J T U X > [ D ^ Q Z O L K T M I O _ I A M R H N H T K C V M P X U U S M S U J N S O [ C X L X X I X V Y U O M T N L N L J 6 E S U O T P Y U W K M U T E T \ b J E M i!## %"%&# !  v I I S K L J = M J V S L F L ; P F T S J T O L ] S P V J M K U X U M E V b Y I X S T X B H a U H O L P B Z T Q Y I \ H M R O M J S R I T M Y ] O Q L I M S I V \ Z Q Q U G T U V g! #H'M) & "N ~ V : Q P K L P H Z X R P N C X F L U Z X \ Y X C M S G O b I X I S D _ t ~ { d U Q H N E H E W P M G S H V Q Q S ; W U R O O R G C P U ] Q L L P V H P E F ] I T F E G P L N M X Y! "~' +2)5$>!) n J G T O B N Q L L 6 T [ T J S 8 N J ? R T V V N R W T I X N R U l p ~!F!Z!  ~ G F I N P H Y U H G L L N W G Y P Z I H F O f Q M N = H N D R H P a ^ I K N P S Q E J L L F U I S {!|$~)T)~%~"  ~ X U Y V E > ` [ R Y I X J P K L [ H T Z U T K F M W Q H C R W R P z!-"~#~"~!~ ~ R Q Y U e N Q X W G U O N ] P S L H Y N K E O I M \ R I I A T R N E ] L L I M L O I W ] P M K Q a ~"0% ' %C"  ~ g P H C X E H N K K A G C M 8 A Z P Q M S b X M O K Q O J R U d Z q!~$9'~'~$ !N s Y I D U R U P E R H N _ _ M V M V K M X R I F G ] A G K A I X @ I N A J B J P V Z V V P C J Q K o! " #l#>!~ ~ [ = H S J U O L U M R ] S O L N X H N S V U Y Q X W F T V H M Z O z!d% *~-D(~#>!  Z ] G U I G L I U O I \ = L J G W O K O S I Y U W R P G D N I X L O 5 R X X ] D K Y [ X M M R D W m ~!C!~!  ~ Z S Q W Q T P U W Y D V M U D R U R N G Q M P L J I _ ] L Q X ? X [! $ *s0E. &I"  u Y c O H S Q J L L I T P H @ X \ B A Q H y t d J O H F L I V > B K T K N ^ O \ U Y H J U E T O U Z b ~ ~ ~ n j G P O X F S Y U V F F T U S J T T U P U Y [ M T I U J P Y Y M R U ~".&~-P.~(5#  ~ Y Q \ X G @ E T M N U O G M _ M J P Q r ~! !  ~ ` C : Q P ` M Y Z Y L S Y U N ; \ U W Y V O @ H V N a ] S g Z N L H ] H M O C M U E Q V T O V L F W T O ; N T Q T M R O V Y F U `! #,'~* '~#)!  ^ J R Q Q K G Z M F N U N F R M A W d ~! "8"`!~ ~ c L L T J T C X R @ Z J L Q \ K J D E B ? F B J N V M C G U J _ H G S [ \ Z Z O ] a F W N L N O O U L Q N S Z U Q E X I Q R E H l! # % $~"j!  U S V R Y P L G X A M F F N R H ; J [ ~!~$ & %#"W ~ ] K Q N Q D H R > S K J [ P O I I H L C X A S K E L T H F C ] I G T H H G P O U O > H c Y R ? M M P I ^ X N X F M [ U X M L L U q! !~" !S ~ U = D X J K F T W > L S L D P E Z L E ~!~% );* %~"  ~ N M Q M I a R L Q L W M N Q W @ ? T P G F T 6 M P W E N O M Q R P N R E B W P T P J H G F H L M K P L K N i [ [ K H T J J V T Q y ~ ~ ~ o \ P V E N O S I M Z Y F Q c I L O L F e!\$~*~-~)~$ !  o R M R X R G R R R @ ] N O G N Q U R H K K Q K G X C C O P S C b O Q R F T M R M Y Y R V X U T R G J O 5 F R K U T P J @ G T P G b a a h \ P U J H I N G U : P = X M M Y a D L h ~"~'_,a+~& !~ ~ P N R R ^ J I M M O J B I B = L N K X a V f M N \ J P M = O L L T T K L Y J U N O D H S V ` B M S P Q H T X V A Y L A ] M J G W E K W L Q W [ I Q P U T M = M U W J 8 U T W O G b!R$3( )F%~"' ~ ] R P S K N I E J I U R @ K K R S P N P D M L T B O Y R M N V : K U X ; M S S D N G M W N P X K W T T T T I S M T H R R P _ W ] M R _ V W O M M Q ] _ T F S G Q Q C Y L \ M P I L ~!v#~% $ "  ~ T R L Q U O M C = O F O 2 D B Y S L M S M E J L S L F K Q Y M Z \ L b Y F P S L [ F M O J J N X E V Z [ A N M N [ L N D X L A Q @ J R M A B U N S N Z T F W [ O E E R R F T M J X e ~!C" " !O ~ k L K J S Y J C P E P G I W N [ S K ^ E R N R B J Q ? T \ S K M \ K J R U X R R R V G R K F R S N Y Q E E M T F V D Y H H A P N = B Z K E T X S M R H O O O K N O [ [ I P M N L [ N S ~ ~!  ~ w L A X U O Z P J H ] [ B V X I J ^ K T G I Z E L V S L R C T W f [ J S a O P F O B I M N Y I \ M I P O K U O K M Q N K M O P ^ V B E R \ J J S I W U K D P D R K Q a \ K H H X K G H [ S b r b M N W M X G [ ? L d F I J B O I U K R Z \ P P H F B U P I T X K V V N O O M F L _ @ @ P h S X ] T X Y U M X Q [ E P K N C M O U V L D Z L ] O W W B W I E W G X K K Q T L K T J R \ R P V O U Y O Q I N G R > D ` L O K [ J U = U K U F H I O K W L K Q N P J K ` R [ N U P U O S J Q Q W N F \ P O D R S X N T K L V P E B H K C I U I U H T N U H O M S S J R O F \ M W Z \ W F O \ ? B c O Z H N Y e ` N D ` H O L I Z R J L C O N V C X L O C C T A S V F X S O S Z M Z J W I I S R W \ > I W M X W V K O M H H O X S M L J U H U M S E Q I L Z K J E < Q Q [ S @ H D V J I F P N R P @ D N ] ^ Q K S G T L G Z R S E W R U K D N a I R J S G A D L W I _ Q W L R K [ H @ I \ _ j ; J L K H X O Q R M P X R 9 L S O V I C L R \ Q X S T O M : L X W T G M Z e ^ V U Q M J U A I R Q R E D \ Z [ W G Q P S Y ? D T M G H U X Q P M E X e L D Y O \ U D R N M T W R S N P U N R O H X V K O T K J Q G L H V G X V M N X D X U O T J O J F B L M K [ S Q N K G 9 U \ X Y Q E @ V V P Y O W H L X P L C Y M F R W E _ @ [ X U G M [ L L \ G S G L K B J D J S I G O O P H H Y X J T ] C S _ O F L M \ ^ _ V R @ N L R Q D Q O R H L _ R X L L K U R J d b P ] R T M N E V F P Z F G U L S J Z V S O K M J V L Q V S N M Q Q C F ? ] G H U C K L X X R M T P K F E Q P W Z Q V O G C H P P C ] I S N N W S L M F _ = ] O J S A L I P N R V I X X K G I L Q W S K @ X R H a M Q S Z K J R [ U N N V Y R P U K K N @ G U _ N > P N I Q G C N U \ O S O T N H S T S O M X J L S M I F L T O ^ J S V T U Z B M S Q [ V L E F Q R U C N L F H W I V ? K R N J S V L ` K P D L d J I O O Q [ F V ? O V S F S J W ] Z I R Y K P J ? G R X R Q P J V Q X V T Q R K I Q H W W T I O O F A M G Q P V T ? U @ L ` S E M L V @ Q Z Z V G N M P T O L R H Y V X O ^ M S = P L P P T R C W C Q H I J E Q K O Y S U K Z W L V K E T H N H V [ X S A I T V Y U K 4 X Q I T G H X T R R K Z C b M Q W O ^ N J H U ? I S L T L X U M Z N R U G X ` Z U B ; D P Q R R S A ? N M K Y ] W N T X T C F Q V C G C N S J G N U T B Q F O G J R T \ A A N Z J K P N T K G J K J R [ H M S > U H N O W G X