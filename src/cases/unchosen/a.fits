SIMPLE  =                    T                                                  BITPIX  =                   16                                                  NAXIS   =                    2                                                  NAXIS1  =                  100                                                  NAXIS2  =                   80                                                  EXPTIME =                   60                                                  DATE-OBS= '2027-01-06T21:00:00'                                                 END                                                                                                                                                                                                                                                                                                                                                                                                                                                                                                                                                                                                                                                                                                                                                                                                                                                                                                                                                                                                                                                                                                                                                                                                                                                                                                                                                                                                                                                                                                                                                                                                                                                                                                                                                                                                                                                                                                                                                                                                                                                                                                                                                                                                                                                                                                                                                                                                              F M U R ^ U M K T E K G F Q S M U U W ] S R O I F L I I S G R J H J X F C R P U F R H M J H R X G W R O W W I R [ J U U P R I O F S I W S U O Y ] Y Q P J S A M F K U K \ K K H = M I Q L C M V K ^ W N H K X Q S G R ] T Z S H R \ Q K H M D X T Q N T E O J G V : Y L P D I Z G F L = E I B E [ R I H X J Z E X Q W O I V L W V W G R N L R K N Y O Q S P Q [ Q M T ^ X G L M M Q R L N S N O X T Z X J I C H a O ^ D M R K X N G F P U J [ O Z H F J ? O L ] : I H A V b C P C F J [ E Y < G e M Q U D L W F D Q L X U R K G K N U D V H W K U [ B O M J U N R L U Z \ J T V X Q Y W H G ] X P W L E P R P H 9 Q ? M \ \ J W Q N R B J \ P P \ T R H I L P D D I G R R P G W N R K F S F R E L S Y L R U @ I S S R P T X I [ R [ L X M P B M L V R G O Q U T P I E Q T T [ N C E L T c E M F P T K Q W K R O U R _ U N O R G H X E M L 9 O K Q a I P Q U K R K Q P H G P T H M T T J D Q J U H S P O P O L K K V B O P W N U T X S Y H M S ] Z M ^ \ I I M K N Q D O R U B K G M H M ` I \ S E Y ] P X I X W Q G U Z Q N ] N V ? U S Q E H G ] T P @ I E V ` L S D X F Z H K ? Z P N Q \ H M U G D N U R V P K P Z R N = M K B d A M [ W I G J Y V M K H [ U O G D F L D N S M ` M K T L A L C L T Q S V Q W L Z Z W Y K N H F W X O J T G W > @ T P M I D \ K N J K Q M C \ K P \ P K T M E O Z R K V M P S c N J K N C U U E X N R K X X V I M W P J J L K E G X H ; O ` L Q M D [ T V G L N K L ` V F S W O R Q I T J K U Q X F N X M M I J E L Z S P N T H O U P @ R Q ] Q N b E N S T N b R M M H K F O N S D J P P ? J G C R O F J R J S V O H L G L H T N S R U J M L T I ^ P P E L S Q J = N Y R E Z S D H T M I J P B P b U X B W O T E \ I O L F T J C K J Z D M N X H Q Q T T C M e U I T X O K G O S P G J Y U P N T D P Q V L M X N [ W N P M D S T T \ Z I ? S D Y ] P V Q T I P A N D E N K T C @ Q R M P U O T J M J K Q K X J J P E O S W D T L C Q K U I H N T Z P Z X M N W \ K C @ L R X U P W L O I A C C W J V A S N K Q \ C [ N V M Z R V M N U ] X T O J T H = L S Y Z I M S E E I J N ] O K J L T Q Z M M W Z < Q P W V U F N I S ^ R U ? O V B : P Q R ` I F b J L \ R E W Y X O P N S S ] \ F C M [ K T \ < K E C W P Z I I U R Q W Q P @ E M V O T T O Z R V T L J R Q W P W ] S N O ? B W I G G N ; I U Y U P O Q W D F S F F S L T F F J N E O M U G Y Q A T W N O ? L I A L L X O T U K I a \ W R M S U Y H ? H P P O I F L M M c D M P Q L J F P ` L M O L [ W T M W H K _ F G F E L V M c X V > P T F W s ~ ~ ~ i _ P P S M K N J M Q K P [ H O L N X K A g T N Z O T P L B M M T H X F P K ~! ![!  ~ L Y N O O V Q [ J Z . O N G O L P @ Y I [ J L O _ B L \ Q O U L N T @ P K D K U J Z H Y R E H J R d R M _! # $<#~!Y u Q U R Q M Z T H M M E N ] M S J R < R J O ^ U Q U K > R V W H = L P X }!~$~($&~"n ~ Z Z [ T B C Q X R X N \ H H W O L P E F X I L A ] T @ L U R M _ V S O F T B R O Q E U Q ^ J U N N E T ~#`+]2o-I$~!  \ N R [ P Y B A W V T B [ P M R X _ K M S N I Y C Q D P a N K H L B U! $~0~; 5~( !~ ] O F Z ? R I M P K Y T ^ W V U F P J R M J [ U S U L H O R P Q ^ Y L K N Y K B O F I W Z f R F L V b!'' 7 DE:C)+!~ _ U = Z S F T U ; R H O Y Q ] R M M B Q P E S Q ] T M Z R L H W S K i! ' 9 J~A~- "N y O C b P L P L C T R N O B S N P \ E R : K K _ R N ] R K V N I M W N I G L R Q N 9 G M Q [ P T R E J!%&G5HB%9 (~!~ d T A \ O Z H B T L [ M P T \ H P P J J L J X Q B Y T K D W I S J P R ~%*2|@&8~)~"  f V U Y U K ] P T E W T T V T V R Z N > J = _ i } ~ ~ | Y L Y L O I L Z V G N I Q D Q H W N O Q Y O W ~# )b.~*y$ !  h X e 8 P Q W ` R C W B L R D @ M K U M X G Q G Z B G F W D F L S A U ~" &~*~) #C ~ M J F K J E C C K H T H N N T R R I N W R R ` ~";$[$ "  ~ X P R O U O [ Q > T a N J H N N ] K Q [ L \ ]! " # "C!  f ] S L Y R F C U U J V G U W I E D W P U L J Y B Y J [ L N H @ X T Y V Z ~!5" !~ ~ k W > K H K R I H I W P J S F K O I O [ L Q @ ~"+(~0~/y' !~ e O R O U M P K I @ D X E = A P M Q S D D M C ] | ~ y c T Q R E K M M X Z Y Y N G M T T K S P U O L B \ Z F K Y D F H V U [ \ V G S e p ^ Y O a G R M R V J K U P I = P U S E F D ] @ G _ ~#~/k? <~,]"~ ~ O S X I [ F E [ J P G C H C L V S ] G L F Q G R ` R S M T ? [ P R a W X V ; P e V L O g T J K U H T N G T [ = S N \ ` T K F Q F E J J J L E W U P V V J Q V Y F W Y M D H V E J N T L O ~#>- :~8~+ "[ ~ Q C U G Y K T U T T F Q D Z P J S \ Q : a L P E H P M W Z M G M > K E Z L D K Z N Q O Q O N X W O Q R R H L J Z D Q X J V E N U Y B L U C X P [ J F X P J Y B T D N H ] O R P R U R \ V i!~%U*~* $"!: ` R S R > Q E E R \ P Z D a U O M P ] F U Y Q P S I Y Q U Q N J G O S K N U S H M X L S T L P R O L T X ^ > D O X [ c Q P a H M N N Q M K I < M N P Z I V I M I D ] O B T S H N U K N Q V Q ~!W"3" !  v T E I Z O B N _ S L W H Q N L X P f = S R R P b F O [ N N I C T M S S Z W Y K L P P T ? N U S V W _ b S [ W K R S Q U I T G P J ^ M Q I K f R W I N N > S [ N N S N R T ; R O P Z N T F O K P s ~ } d I M T L W L S L P G U U U U E S @ X C M W C B H < N L Z D I K < P X [ 9 U S H I E L \ I Q R N = P R M O Z O C E R G Q O 7 B d G O M N U O @ E P O Z U N Q W R a J @ Y J P M T L M [ N E O B M N Q D M E N K O \ Z C U W V U I U L ] K [ U I G J X T L H R M H I K W J F O K I b K E M Y Q O P O R H N C F N Q R Z R T F S J V J A P S V F S Q Y R M G V J Y L \ H O K E K O T \ L U S L N H J W X W @ _ U _ N R L P L a E P H V I R R K V [ J F S W V H T S S L A R I W P P R R O E J M W M O Q P J F L T G G J R @ Z J V W X L U V 8 G U X I N C M H ` M J Q V P Q H ; H U W W A S I X W N [ [ Q P @ T R Z H S H ^ M H Q Q ] Q V Q Y [ R T V F R T S O Z L O E L E J c O V F R H L R Z J T A J M S ] Y P M O X I Q L S O D S V C H R E P S W C W ` N Z R W T J X U N R R G ? F Y O L J Z Y Y H O J Q H T R F P O E T E Y M U Z P N L [ T E E c M G F J O T X C X O L P H S N X T G _ _ U G Q J ` I U M R @ X Z P J H E K T Z \ Q I S K H X U W Z _ N F M b T J ` 6 J F ] H V F O U A L Y T Z ; S L c Z O B M M C F @ G G K Y M P M R W V O O K P V O L N C H : Z Q W X S K J X L P P M P S T O S V T J [ D G O T L N G X S P U J N ? P N a S A K O Q T Z W P T O T N I c W S O G I F I _ Q O T K L W T V Q R I f Y Q O F Y ^ U H O O T E H O V X T X L S N M K Y U @ F Y Q W C N N ^ L G [ H ` S O S Q V V R Z Y W A Y J T G > R M L F U B F B J W R E _ E P W J V P Q Z R R R A O H N N K X X G R Z S V K C L F S @ M @ K ; T E J S H L G K M N I X [ S = X X X T Q I O B Q K W U Y E D H V M C X C \ L ] C J L i B T B J T [ I [ J T D K K C T J H V Y X Q J J H Y F S V O X M V C J M X L N X W Y ` U X Q J K X I W U G M V M T W L U H M T G M M S \ N E W M V P D \ L T F H D E D W ? G X E P S M O J F R R Q M Z E P K H Y U L Q S K U F R I R U G I P K U V _ N S X H I Z ` P ] I M O M T R K P R E M R H X S L J E S H L N Y T T Y P O J X P C P V N R E L S O Q L N Q R N a P R Q ? W I N T @ X Y P M C X G Z M V D Z N T X H O E G L \ A T I P T K _ G O X P ^ [ J [ P J I S N E D M W D W C R ? K O I K O ? R K S N O W S R T J R N P D V Y N J S S Q J Q M N M R J M F M U N Q C K G Y U L Q L R O ` M K N < ` L Q H T D X P Y 6 Z K \ T G T N P W O Z R P P a [ G V T G P ? S \ < J G O L P N J V O M T S X L C L T P H Z V D T E D V C T ] U E Q N J K I Y V J L S Y M B B M S H Q X b X T O Q J T R K U k D > O ^ N \ R Z F M O I K F L I H R V O N K L H L J V A H D O O M W T \ A W J F ? W M ; \ O Y G T Q O V T I M Z S < V Y N B M Z W J B L D O Q Q ] I D G K T Y V W M ` Q V W M Y N H P Q V X Z M T O U I R X R Q D K N F H P E J U _ = E P E H U I N W J P F X Q U Q G D M Y A G D V L V A B U X U A ^ N Q G V W D I V E Y Q R K J Y C P N O [ _ D P K L Q b R H H R N : S J U I [ R ] J U R O S K T F T N R [ Q Q S U F P D \ B E E U Q A M \ J D D ] X O R ] C T M Z O R P J M V T U L X U V ` X [ E P W B P J W V ` O S T T S I G Q T P R J R ^ ^ Z M I < V M U E O V S G L V P _ > G P ? U J P T J P W R A D M W O a K G Z Q ^ Z Q B C I H K N 7 ] D U V S K F S U M W M S O Z R F E K X G O V J J X A D M F P L O R F L Q T M M R L U F T T P I K K H 6 K O P K P Q X L V R A P M O A X M ^ M ` P J G I : U L 8 \ A P V O N D X N N U Z X I J O D b S H f R O O U W P [ S a V f D M P M F W ] O T Y M ] Q R ; G Q b R P W W D F ^ O F B K N H R I R T L ] J \ L N ? H J P Q g X M T Y B I V J L K E N J ] K N R X U N F G T Z U W G L Q M @ N P Q M O R N M M W I M D ^ M T A K X J U F [ = [ O C K V W Q T E [ L G S M Z F c D O U X F O O Q P N L Q ? W V J N _ O O I E P L P ? K U S P J P Q H P A R J [ T Q H M O R [ J W J f R S L J P e O K I P R A W H a Z D _ N F J O ? D J O E S ` O S L N K I R Q E O R J N F Q U R H N T N a Q U T A Q M I T P J P G X _ J I [ M I R ` U Q H P G U S L Y O V T Q L N N ] J S W F N L R L I C V E Q D L [ K U T L L ? U W X \ R M W O O F N [ Y P F N D I F < Q ; V K O X O @ V S > B O L I S L Y < G L R O I N U S X G B [ ` T H D P V I U L V V D Y S L P N ^ f S M \ G Z R X N V J I E J P A Q K = M F M X J R ` T V [ U W X ] = U ~ ~ ~ k U J R O T V W N L S T G ? U Y U ; U D I Q S P R J ] K X K \ T O I W V U J S P O I K K ? = B W J L S X S J B Q P Z F E J K S [ S = [ J B R Z L = B O R J L O S J I V A S W Z N ^ @ K Z Q N W T ~!~# "~!6 j S Z ? K I W D U P L V M H I D = D W O O P N L W E C J N F Q E C Z @ X E G A N N X T Y K Q J H C P V I I U Z P W V U K N L L Q I N T P D R P \ Z _ E Y Z R L [ d J B X N ` K Q K a R J K Q ~!~& + )<$ !  ` [ M Y D J R N O K A D N O L W S N M R B J X U I O Q S K P F U T H N M N I L Y C R F X c H W Q I W G L [ J H T D L H P I C R I M G K R R R Z H d L W W J S N F H K a ] Y E E Q T U E J N ~# * 2o0 &~!s e Z a P ? J R [ @ R @ a N U A R O Y J I D P S M L E V D G T N F J X W 5 T e O U R S ` O M = E W Q I O J T O V j W J T H N H H ] V P J K V G X _ W @ J M D O J H D T G 8 K I L G X F R Q Z {"E(&/ - %(!W o T U S G J O X I L d S M X U R L ` H E T Q J U Q H H O G R B S O R ? O H S L Q ] ~!  ~ l _ L ; O R Z L H H \ T U J D N V @ R O Q R U I F K L S W X J U \ B b L Q O K H J : S Z T L T Y Q d! # %~% "9 ~ Y F J R X L P L I G U L R V Y Y L I Q \ J E P ^ L U J L ^ X S E Z @ b \ K T ] l! "~$~$ "  ~ T L \ N V S @ Y F L N P C P L T K Q V J X J = H O M S U D Y P X O I O T X \ N L U M S S Y L [ R } ~! !  ~ D K X ] I W X U C H S O Q X K V V O > H Q J E E D O O \ K L R T [ G Q N F @ J T ~"`) 0 . %~!T S N Q K O M P M S V N L M V D H N Z Y ? ] E Y T U Q N V M S C D F H J W Z W P A V M Q [ K E F X V _ V T V Y T L P O T K G I O S P ] T P H R ] M M N N L O M a @ R ` W O X J P Q J L ? R H ~$ / ;~7~)t"  s N U W E B L J Z I X J P \ S Y J B Q V R ? R P Q V P N U I T \ J C E K T = H W J Q N [ @ O K I O Y P I e R P J [ F N M R N _ V R I V Q O V L [ d U O M [ J U ` R K F O > D C S Q _ A X P ~# ,C6$2~'~!~ g R I B O L P U G B V U L U O ] H T G F B K L S H J J G b R K L H C d L I F L P U S M L K Q O G T M R G ? J D M M > N P S I I O R O M O J I P R ` W O F D Q T G X F Q @ c M L R I E \ A V p!t$~(P'H# !  [ G Q M S J T E R I G U C A X ] U W Y N J K S ~ ~ ~ h Q L K X [ T Q Y T M K S K T N X U L h Q K U N Q Y U G V X T [ S S S N L K P K V I V K : P W P J ^ Y C E K G F L H X ? T M \ S E L X L ~! !~!v ~ V I A N Q O W I V \ P H O G Z S M S \ W C D a ~" # "V!  t V U N M R R N D J J J S F S P [ K K M Q \ X A G S D V P N F A Z M U P U T Q A X K E M J \ W O H U I G = C L M N R P J O M I I D I Q M j f d O N X I S X b P E T V k ] J e N U L G O V S S ~"N'X+n(j#7 ~ P M N Z T R L V O L [ V G ] P I O W K O S H J E N M S Q Z W X D M T N U J ? Y O U P S G S V J Q V O = I G C I ] ` F O [ P V Q X A O W S N V E T Q L U U b L P L [ N W ; P S H ; S [ L O _! $D.27x0~& !6 Y M C O N M U X G K Z L N Q H T T Q W E G L N E N N ] I E K F N O X U B Q ` J O G A J F R T N P Q M H L N T O K K T W P V I G N N O O D V S I L T K K G J L S b O S J V F I E V R S W F N! $ --5~/~%~!  j H F P M H R G \ R S O L I W < D R K Q ] V I L L J A ? E O K Z N M Z O D X @ N G V A P K N E O G G E ^ [ J F N N V P G N J J T P Q a S V L L D E R Y U ] J P X U K S Q V G K N K P B L O ~" & )!&~"~ ~ N M R S W W J T I K P X M Q B = O ] L R @ U G W L V T O M W J ] S J U i X M P U S R O E X M V G O U T V R @ I L [ P R A D E L \ G T Q J H V X P Y O U R S @ X I W B Q O J L C R S ] Y W R O ~!r" !~ ~ h Z T B M Y G K ^ K T [ T O Q J R H _ D \ S 9 I Y I F X X S C Z J O M M U P C S P H [ O M L ` Y O ^ Q Z ] U D X I F T Q N T O E L N J N Y ] K O R S P R M K H K S K N M P P L H L V M Z N N M U k s v N O M Q ] V M Z : K E D T F P N [ S S G J T O N M S Y U Z O [ I P @ B L K E M H O C M Q E J P M H F N L U O H S S Q X ^ \ I O ] ? \ F O H : M L F @ D O _ B H N S G L C ; J S H P S i J S D U R U N P Y E M O K P d I F L V < U L H @ N S Q V O I T N \ Y D K \ E S C U ? I X W L V K H T G H N I F J L F I P P ? X K R O V M U M P N M P R T L F M T J A H Q V B I > N P S _ P K Q U I F L M Q F L R U N I \ O L K : ^ \ E K O O P Z ] V F P V Q R I L I N T B P Y d J R L Q J S c J O R B \ T Q O E S B G R L ^ L N N O ` K O R M V J Y S G Z W Y W I W P R T L R L H M B M M F J P S S _ Y T Q [ E F O Q B P W G W P Q Q F W \ ] K ` R S ^ H Z P L R Q U P O R [ K V Z T E I F = T N ? J Q G U N R Q N P L F O L W C \ F S I U Q C Z Q X [ P J S S K S F I Y K S H P @ L K E C [ T M G V L X S G P K J S Z R P Q M J P Q N C I O F E X B ] X E N X H I C Y R P N K I U W N G L X [ I = J V @ M J R X U Q J Q F N K I H R I T F ? @ B ^ = O I ] [ J H R W M T I Q I X J E ? W V N V O A R U Q E B Q X J B R T B O L P P P N ? K ; I Q L I A O S N ? U O [ R E P L H R V ^ K S M M I O Y D T L R K Z W M V O J [ ; M X \ T Y ^ Q U K R T R C L K Q K O O N L P ] Z C H O a K Q L X K L Q : E K P N U N V O N L M O S G T R T Y J O H L U L P P T T X K S Q O V I V R T N P V C R P E U V N U N B D L R F B J R R T M B I E O I I ] I P U P W ] E B Q S M M U V Q N V J E J H K j C P N J E K B [ T F Q Q T Y I L L E O _ S E O J L D B B S J W V V M X P N : L A M H Q G H F O D R K T L [ [ R T A W D H H S R L W P Q S ^ Q X J K K Y L = N ] G S U S W M P V W P V R K Z E Y S L V [ P J E S H O N X N ` N N W O S K C P G N Y H E S T R [ Q ? M V > H U R L G U S S [ Q I ] N : S R S R N L L N L K L R X K \ \ O L Q _ W S @ H Q F U K P E Q Q H K S X J N _ P _ Q T J P C E I _ D V T X K R D R W R V S O V V T ] G B S L B K N U U O O Q > J F O V V R K K [ _ F N R H Z E S C M \ S T V M O Y R ] F T [ H ^ P C V N P O 3 O H Y D I M O O V L Z Y W \ I L a [ U U J D I M Q : K O S E M Y H O P X Q = O F P S > D A ? B N B \ H R G S R V [ D V L O U Q W J D K G T I T H Y U M M [ K L O T R M P I P Q M M < I N K T W F J Q N I H K K C W X O E Q N G L H \ D U X F D L L X L R E J T Y W Y X Q Q d F O T Y P R I Y V \ G M S N H D U X R H P P S U M D N S E Z X V X L J P > E O L ] Q O O R H [ C X U J P K E [ U K B C K J i M B W L Q R F Q ^ J L P Y U V Y V D = R S R Y C M S S Y R W A ` Z T L K X R L R \ X L R S J \ J N I D S Q H X G J ] O G R L J K A ] X N J G I V I ] E R C F S L F G F S Z G W E P M G A S N Z R G V M U D \ Z T G N N X J S P V H L G U Y > O J S Q N U M U E P = X Q E H T K H K C L Q D W Z M N N O Q U M J W F J Q _ U U J I N \ O M H > ^ Q J W H Q @ S H G M Q J W J P M M L W G O G K ; ^ X f Z M I T H K ^ 4 J M U O F S K [ F K V L G N > N K I E T S P W X P S : K = U L I O T K R M O T X P T I R V T K H B L U P I O Q P E X S Z W U W S K H K M B a R F C O O L M R X S R K L D W N X W I O T Q < U R W L E U \ [ Y P P D \ P ] U H N P S < c J N K [ G I O S L \ R W X J Z K P P Y @ J R S D R Q \ V T C R V U J S W K P Y C J J T D N O Z N X O I V E L U G Y O S O S V ? Y G Q K M \ V E R < V X J Y Q S E ^ U Q X Y O ] T Z E X H J J E g L S L N Z H X > O N K U U Q T V Q N ` V U Y Z R I R ^ H ? J ? L [ M K W O K V W Y Q X H K ? F W A R Y Z O > G V V E G V K W J U E L O S M V I M R T V \ M P _ H D V D M U L Y L L ? U @ Q G K N U X Z J V J O O ^ I L E I U R B h @ O B N B R Z ] U ` R I I X J T R Y L J F M F T L J P X X F F Q G M N Q V @ V O G S R L Z P N V I \ L L H M U a O V K S E W I Y K J M O P O K N O D M K J R @ W M S R P U P M 7 Z C T K \ C R G E H G M N P H K N J E M O : A Y K L Q I N X _ W N U P K H N O R V R Y V I Z Q E Q K F H J K O [ L P Y E U I R W E U K U F T T D L Q G M O S G S Y K G = V R J T G V N A N I U R [ Y P A H P O = K R S G P C F Q Q P G B V I D X X D S U O S c S N G C K P O L S P O D H M ] I A R U N K K S K Q X P T R I L L S U R S W S W I K H @ L a K P D H J S B T K V M E S B Y V P J J O I P S M K J H N L S K U R J P P ^ D R V G P H K V J Z O J S U W F X M T [ Q I W @ X Q J Q ` C F L L S N C L I Q P W L O L H [ H L C W T P S O G W H K 9 J @ Y W V O M L W T I B O Z D Z F T S N Y K H R R H S P Z K e L M ` L B T P U