SIMPLE  =                    T                                                  BITPIX  =                   16                                                  NAXIS   =                    2                                                  NAXIS1  =                   96                                                  NAXIS2  =                   72                                                  EXPTIME =                  600                                                  DATE-OBS= '2027-01-06T23:45:00'                                                 END                                                                                                                                                                                                                                                                                                                                                                                                                                                                                                                                                                                                                                                                                                                                                                                                                                                                                                                                                                                                                                                                                                                                                                                                                                                                                                                                                                                                                                                                                                                                                                                                                                                                                                                                                                                                                                                                                                                                                                                                                                                                                                                                                                                                                                                                                                                                                                                                              R C ; Z Q R F M B C ^ ] K a M N E N E ] H Y F T N S D N M W O M V O W ^ L T T L E P J Z Q D Y \ P T O K H Z P S [ S W U N S P U @ J E I T A O L M T Z P J P Q Q V S B O G O X Y R \ E H C G D L P L P T N ] V U [ P J J B R P C C T N R R I P _ Q Q I P O T F J M ` Q M V ? V R S G Q O O Z O H X Y @ b F F B L N D M ] R ] V X T H E ] O V _ X W Q J Y E Q [ A i V T I H F C U ] W E K _ G O U W E N F V R F U P V M Z O J H S N N I Z N K O O F L J S H A G S L K J R ] ? I J F ] P E H E I c R ? R W H Z X K C M O K M U O P B K [ ` O N J \ X H O U S V N [ T K N Q H E Y U P S b V M N H N H N R N K ^ C S O L B M Z B F R E I P F M I X U S T H T K T Q Q O S M S A ] D P O N G C X N I T Q C T P H U R L M M P A D S F P H R = E W D E K [ M Q @ T E T N F E O \ N X U I l F I X K L Z W J D Y ] G H G P H ` [ E T 8 D M V E U R Z R M S I F W P P N [ D P I L V O M X G N J A M G H R @ R R S Q T H F C @ S K Q O F U R R R H V W O M U _ J K O K ] N H U S R I T L O O ] E P W U ] J K P [ E Q T U B Y M O H Y I P L R S P K G R ] S V X R N F N X H E R R A ` ^ @ H B Q M S G F M Z B L S J M L R T W \ K U B [ X J J G L N e R G W M Q O M P M E E P ` J S I F P K ^ E Q L [ : O U _ H W [ L E V [ U T M W W P X N D M Q J I N 6 T R T K P J O J X Y E T F O @ ; 8 E M O P Q O L V N K ^ Q X Z H Z R X V E M V U K S Q R S P V N X J U [ Q M X G Y U U F P V L K X E F C U V E L P J X N R R L O V [ P R X F T N ] W R F O S 5 Z R E R K P K Q Z U X I X J A E Z J b I I L D L A N S J R Q L R M F O d F L P H S I K S P U O F _ F ] F O O ; P Y ` R Y M S T T D P Q V Y T @ K V M L 8 H W V L M G 8 X E M P R L M H Q W C H U I [ 6 U O N ] Y N Q I G V G X I J S S O O J ^ L D [ I W U U Q > M R S X J M C F P Q L O ^ P W F Q M L Z E i G L R I R M I U M I V K R H M W Y O T P \ Q V B K B S Q R E H U ; N \ Z W O Q J K U X Q S J ^ B C > T M X E T R V @ M Q K U G K M O I N J T P U I G G I [ Q A K ] P @ H < A E ^ L W @ O J S W J K Y T B c H U S D H C U P U L M C U O Z Q T N L R B U U N N P O \ R L O E R P T T N T I S X J X Z I H S T G U ] Y J Z L L K G [ F V O V B = N U Q H P G F K G F D K L G U C Q T L Z R L D h T ` W b W W M R U V K I M O V @ G J J Z F G c W K G Q F J G S Q ] : G S @ e j ~ ~ d Q _ W H ? [ F T L K J R [ X M Q J W H O K F I T L A O ^ R O H H R L E D K W M C Q S N O J Q S T N C S K ` e ~! ! !  ~ c T [ F ` U R M G > R O J L X P O R P U S A W N U X G M A L Y ] ~ ~!k" !~!  ~ [ K N T F Q P [ J G J L J D I S K [ X J M [ R W Q W M K I V K V D S Y X W V [ I X D N P J P O a J Y m ~!~#q$~$ "~!/ s R R L L S X L R N N S I H E S P > T S S V ] O Q S F C Z G V ~" % ' '~$~"  ~ ` G U G I O Y F T T K A O K E C Y U Y e K Y N E M U R R M Q E < P J K Q S T K I D Y S O S M N N c e!%#;(~-s.c)~$ !] ~ W V P P J P R a I K W \ : [ S V P O X M L L C U L a T L f! #~)~2 4~/ ':"T ~ _ I R = W O B D W ? R U H R P I P ` b H S N R S F I H \ G Z P D S M b W N U J F N W U H 9 P W G Z! #~*~4~9~4~)~# !  [ P Y V T P A Y X 9 [ S W g Q K B Z V K P S S T N E \ Q Z! #%*76~> 9~. % !D d C O Q Z J f [ H I P B [ J G Z D A I O a ^ m l O R D L K \ L H Q K O B N I E V < Y L L M Q G G M ~"$'K0~8 6 ,%$~!_ ~ S T 8 O Z P M G D L Q K K G M Q Y M H U L O S O L Q R U ~!~%o. 6~6~.~& !~ ~ W L < S P J O J U M N L E P R I L U E ^ ~! !$!  ~ z Y U U P Y V E M L D I K Y O R O = I P Q N J c! "|&~+@, (A#~!  s ^ W I I R K G L J J K I P J R Q T E J D M R F O N Z Z V Z ~!~$~(~*7'~#~!< x ] N P H T P P R M R G P > N N T H P S ~!""~$~$~# !R ~ T Y T = A H Q U B S P P M H L Y M N J N I O g ~!~"~#n# !~ ~ o I X M e < [ k U X J = ` R N E M I L C M J G ` R [ X N M I U ~! " "~">!Y ~ ^ V \ C N J V P I T ] R Q P O R H S M b ~"\& +~.-+ %x!~ ~ X D N G R O P G ` [ T Q N L V K T T b J @ \ V k ~!  ~ ~ p ^ Z E K V R O X M S [ R F I E R P J T M I P L N \ Z K I M J G [ X r ~ ~ ~ h U G R I L F ? ? ^ R d S Q J O I X L N \ ~"3'K/h7 4~+~$R!+ q B K U E S O H S R L R I ? S : H K M F Z J G L L Z K S Q M J A K X G O [ P O R R J R \ L U O ; X ] W _ E B ] X Y ^ J Q F \ W D V G O Z = S L T ] X N G G U T P V P P @ P T U y! $>+ 3 36-~& !~ ~ M P \ R N S N F ] W C J T V Z O K T B D O D Q P K I S S < N Q L R U K T N R H W O I X ] M Z Y S C P T N R J O P W T Q N J K [ ` P > T I V O S V O M F T W N V T [ K X J I [ S ~!f#~( )~( $ !t ~ R L N R U V P N N 7 Z L K P K J M X D 9 T I Q T Y E P O Q Q Q H S S D D C O B G O K I U O K T C K J E H N L S M S O U S M [ Q ] \ R E Y K D S R I W H B S Y G U R Y J V P : G Q ~! " "~"i!~ ~ g ] X V H Q A P F D E Z < U C O I N O T P J K N N Z J \ C J S R Z H P V S N I S S L F G M R 9 D C F S R O N A E > S G \ R P K B J S D H J J S O F E S L F O T @ N P O V I K M D D : h v ~ ~ | g \ I \ T Y V P X V M K N J Q W F N K ` = P U U 9 J Q L H G X V P A I Q G B L S I X B A Q 9 D U J V C H U M I H V X U U I S Y H @ F P R T Y L ? T Z S W V D Q L E P L P I G G U U L X D J \ \ I G W J R T R M L E Q J j R G I T D G b S S H @ T L O ] _ Q P W I N M M I G X M K \ K R Z O R J H S T K R W ` K E P M = < ] U R G V F F F V P N W Y O O K H E Q = K L B Q X Z H I T 8 U O S J Q M X U J K K U [ U B W C _ H B > Q F X P B > Y Y K H Y T W Q E C F S K U L Q C L Q H G O V I ` B _ Y U \ G Q S S K N M U M M _ [ L Z G Y K O Z N L K H \ B M R G L Q X Q P I Y N L N E I c M M ] T S ^ L T H Y X O \ I V O M A C T Q S F Q S Y B ] S S N V T H U Q P T M F F B I F T L T c H G M G G ] U V Y O V O _ S R G Q O Q R O ^ : G c J O O M T P R K P \ G ? N L C P L H Q R Q G R Y J R W ? P J V D M L O I M \ P M U L D M S c M V N P ^ O R @ G O P Y U P M L S S P \ M J W L L V 5 H K R I L b S H U L ` J Q I N S T G L G Q M W I M P Q J O Q F O R Z I B I O K I I M O G T S H O V Z T K J R V X J D @ ] O J Y U [ S F O J X X R R T > H C O b F M T K R J Z R Q R J W \ F N T S = _ H U Q P _ R S G P Z L P R K K _ T I W _ V T Q N W S S ] I M Q G H _ K P M D L E P H N H L J W 6 K a L V Y U ` D P V F B ] J Q Z ] K L J R > I N M Y Y X T T _ K R R I W K L V K Q Z L S Y I P X L ? O J \ K Y Q N G Q K T ] ] I 7 I R K P O \ K Y T P O X O Z I ^ M H D Y N P a N G \ ^ E P I E O K P H J J \ H X T R F P = K O M D O U = U P R L S H J Z \ E D K Q K I d N P X J ` Y I ; T P E L M U L P Z V D K S O R H J S N S J R J G K T K b P U H G R A K P S J J Z K I X M G L Y c J S J W G F R I Z V M C Q T @ Z O T E I ? S _ Q D U O S Y M O B L M [ Y [ V V J B H I N P Q K D < \ I O J Q X G V D O W S N B R U @ N \ G ^ X N G F P @ S R Q U ] S _ 4 A I O J N Z J L D K L U J \ R K R W N H N U K B N L I K Z T X K G F U R K X E X J H E V L N W : E T G K P L ^ [ [ H X Q L M M V @ N ] R K Q P C R K Q G V E I L [ N G I P N J Q K S J J < V V N I M > ] ? F T W T R H K J O E N U [ J F ` H M N N M O B J U F [ S T F J K V T K U \ M G K M K < N V R J _ F H H B U N S Q W M K N C F A R R L Z Q G P I [ H B Q R O S L K M N S R X B L Q I O F @ T Q H Q L F I Z K H N B W Z a Z Q U F U C G T K V L O K C N S H X P X D N H M V P T O Z H ` Q C T Q Z W D b D R R ] P C G F G D P G N Q I N L ^ D S M Y G S e Q T I Z T V N B P A X T U N H N Q G J ? D [ M C R I O F [ P L C J Q M L V ] L K K K G L V S J Y F O N I Q T J L G ] L O W J Q F _ O W C I C M Q A J V ^ Q H O M A Q M O Y P L R I ` X Z J K V O \ Q D V D F K G G O M K R T P Y X L T L 9 M L Q B [ H C I L J R M T D V E _ ; V E B Z T L \ S 9 R U T X V ? Q \ Q A U R F Y T R Z Z E R W H [ L S O H [ S M < U M Y D E P N X Y N F W V O F L O R V U U Y S M W Y Q O N U > U K M D K G G [ J @ T P J S A J I H E L X I Z G U N M D M T > ] L F N X X A U Z T G P T J O Q W P Q Z G ^ R M Q L Q N R E X R [ U L P S W L O \ X I _ R O J K K H D a ^ Q C b L Z N R H O V J D F ^ O Y I Z P M N O U M J R O T P S Q Y \ Q L S P L I X E V J R O O I Q F Y W M P L L U S U N W U F N U M M I c R O R F O b [ F G X V J ` I U Y D J I G J N Y U R ; N P Q O Y c S L J K G U V Q Q L O O Q F O N Z > P d P ] \ Z U S P Y C N Q V Y L F \ K D > > Q V K L M R J S T V X V K N N O H H M J L R S I O K H V O Q N T [ P Q H G V _ H Y C A I G Q J X T F W H Y W T V N J Q O Z T I M D W V R R L _ H L \ H Q X T Q R F M P \ Z S K X _ A O A [ F F N P G P G @ O Q U _ T R S Q \ S M M L U S K ] H O T G W G V L O M D V C R K R F M A ] I L H D I E : P X S D O M Z B H I P P T X X Z D J ? J X Y F N D G N S M L E K V G Z W @ Z [ T X R S Y S P Y P 7 T M R Q V T \ P O c ^ J V O S L D G R G Z Q W N O P D _ F A H O H i Y X J J N \ C S \ M O L V G C Z S T F V H I ^ Y E I O U E M ? L M S _ J [ D [ ; O N Q I U C G \ S ? S L M J X M I Q Q I X J P G J M < T h ~ ~!  ~ ~ g I R Z T S T H @ I N a U = X Z I L I W R R T M = B V U K O [ Y F N Q I Y O V A R K X E U P O I G D O Q O E P \ ^ U W W O R H F K T F F U C L T V G N W V R ^ S N V W O N Z K M R I ~! " #+#G" !  v Y K ^ C ^ R H Q P U U I T [ W V U S R P N W Y N L Q G I G G W I ; ? g O Q R Y L K V P V K R O Y C C T W N R F N S P K F P V S V N B U ] I W W 9 F N V Z X S K A W Q H a M \ O S ~!~$#'x(~&~# !; ~ ] g A Z T _ L L N W U K Q U K P S O W D R T ? K J P ^ M W M N W : V X C Y R _ N O W Y O O C F N L K J K Q N O E L E U N M I K S M P ^ M V M M L L @ G T O M G Q H R W G Q L U ~!l$~)~-?,7&k"~ ~ N Q K N K G L M Y G P S K N U @ ? N R ] M P O Q O B O D M I L X _ N P i _ O X Y ` J L K I H L N @ M E Q R R Y O M T U G Q Y B U B S V U M K U X F V B U T J T P ? U H C F W S g! "~&~*~+ '/# !  n a J N [ W U E Z a ^ N V I N B B N E U E K N J R V I Q X L V W T i ~! !/!  ~ h O N V Q J R E Q T O K B B N W O T E F I Q G T = F O K = F Y S F X R K P U I T W F Y P I R T E Y o! "~$@%6$ "  ~ h U O F E S N U C Q L G E L E S N U Q N I [ : M I E K R V C N _ X ~!n# $~$~# !n ~ Y N J S M P F ^ L D B S M < J B M S G R L Q J R O W R N O R O N P Z I Q K J C L N T U N = C Q R a ~!'!~!o!  ~ _ V ^ K S N Z N T N P D T Q S \ A E N T N Q N O h W I [ H Y R \ Y ~"9& + -~)~$~!~ ~ g R ^ H R E U C U J I M F I T Q Q O I \ R G S R G N R X E P V Y M P U O T M X D D V V W Q V Q R W i t j y k Q N X = S Z V N R D I B M ? V U e ] U U H N L N Z M Y I [ K J G a ~" &&.~3~2:* #~!  c O J S \ Z U Y C B J W Z S C N V M K S T U N M V I R ^ N S K [ H K M G O M M Y ? Q S < I M @ I H P T C M P W U 2 T S F D S T Y D H a W L G O L Q K N I J R N U E V W O N R X x!+#~)6/~0~*~$L!E w a b H P U = X P H D W U L ^ K Z U L m g V S V Q K N X P [ O T G U P N T H U N L M Q J R F J P H E K X H P B P T K H C 1 T \ F W N O R J F I M N O A H L N M P L D R L W M E O ~!D#U&:'f&Q# !  ~ Q K T L W T V H W X O A N F S J F S c ~ ~ ~ ~ w h N O R [ U N : L Z K Y G O F G [ D M P L D O A [ P B K = Q G K Q R G W R I H D M ] Q U K W D I Z I L T D P V C f F M I S C W W d ~!~" " !( ~ Q Q Y D V C J Q I O I P X O _ W J I W ~!+"F# # !~ ~ q L C ` M S V N T M O ^ c G G O K M O S D O P S M ` V Q J P X L M K Q P P G L F C ? W K L I S R a O K I J I F L F O E L D _ L R g w y ~ u L \ _ ` T I O K K L R Q > L H P G G a _ ~"0% ([) & "~!  a M @ Q I O @ J I H F W O Q @ M T R R E K D I ^ \ E I X N Y G H K T M U U ? _ W a I ? G S C ^ S b O P R K J V N H W Z S ` J U R C < O Z M R F M L F [ X T E Y 9 U : Q J T T ` d ~"V&~-#0',~&~"  ~ V > W M K P J f J K O O V B R _ M S X J M I W Q N S M M I N H O R V Y J U T S C Z @ O H W L c N L M V H K P U P D f T I J P K S N W M U S P U M N N W N P [ O Y ` Q B D F E Z }!~$~* /T-~( # !  g X J O S [ Y X Q \ U Q e E = R O Q X T I E P Z I O \ Q C U R S X X R E L X < e L A R J S N R P _ Q F _ \ J c U V N N T M B > F O \ \ N N X A [ M K V S N S R B ] N Q T V K T [ ~!~$[' '~%O"|!  x Q M G V O S Q Q P H O _ N W O R D C T _ R I g N M < V P _ K W Q S W D Q ` R I A N T ^ D _ D N M X A : I D T Y P R S D Q C A S H M Y I K O P P Q [ U J M P X Y @ \ G Q R H Q O _ ~! " "Z" !! ~ Y N N L a P H V F N T O Q [ I ^ E \ N U N S M D ^ T U Y N I = L T L B U O H Q : W F Q S W M G ^ T M X O I U W M M E K G X U V U H ^ @ T O H I S T \ X ; K T L W Z J G E [ X J R H J g ~ ~ ~ a M [ = E O S S I L C ^ _ D Y F G I E H K R F T U I O E V O U P Q Z K C Q @ O I @ Q F M Z Z I K J ] G L B Q @ \ N L N W Z Z U L L E H O T M V \ T F U Q Q Y M T M I W M I R O O P I S M X Q J S ` T > R B M M E \ _ S K M S N P N E < P c L K N Q R Q O V L P V O J O W M ] J A K U M S F T Q S Q W V J R S S J Q P 9 B F Q _ \ K T M G C C B V L G N S J M V W S W M U I L P F Y ] G V I ^ G W ? H H H W X O K N P K O O P Y F D H X X H J R O T M E S Q J P M U J X [ N P F J L M Y W b N S O M L Z U E O M P ] D W T Z 8 L U Y K O Y \ S S Q M T D R J Z E c R R D T V S K G N Y V X a N R I L L C U Q Y P K ^ S U F O P C H V K Q S W F [ N C N K N D T U C \ S R B G V R Z E F Q H V M Q Q L H I S A T N R C O O M M Z F N Y N T D W P M Y V K J N A M L R _ D S G D R Y E Z O M W J K H Z K S R I I V L ^ U W P M W R Z L P I M ? K Q L R N R J L W M V O L P S E S P Y R V J K K X S Q K T W O ? T S K P ] _ G c M O O I H O T ^ > Q [ M X L ] Q V U V ` U W T I Q ] L J P P O R N M U E [ g R H S P G D J Q R U T [ J Q D R F I H G [ Y P N J V A P U X Q W X W I C ? M L P X X k Z I I J K N Y I V K O G Z Y O D M M V R W W T R Q E \ I P N F T M H H J C F H Q L R N H S D G I R b J W I V M Q H T X I T P Q < Q C W U ^ N > O F I N P T > K M I H H F T K R O K O M I Y N F P T ; K J L I I P U E H F f P V T N Q L ` P G N Y G K V R L O K N M D N Q D V c M P L Y O F F S P U ; @ Y E H Y V L Q ] Q H N D X K J O L L S S Q J Z Y U @ K I J Q E H I W G I Z O \ R L U Z T T N P D U P O D Y X M G = ^ J Z O O L @ M P C A B S L > R O B K Q \ K G N Z H T N P O L F [ R N ^ T ^ Z F Y ] Q K U S D L P V U O U V W N N T Q Q Y S M H L P Q K O T A M D L U K D L R P P N N P G O J O Q D M T ^ H C T O H ` E T O Y P X _ ` V L T D A K = K X G @ W S J U a D X Y K ` O S a S ` T A Q X X X H M J S F Q U Z Q L D O U T K B [ E O P M U D Y R K Q W H H 9 B Q L N T M H A H J H R M S R N L S H V ] W T F Q S O F G ^ K I C H E S T T Q M N N Q F \ I R V ` ? H R Q Q K T Q I V G Z E L S M P G O L ] J N Q F P U _ R S M _ M > S U P K X V \ ` M Z L W K L U D Q R S N Q V J S C N R W G Q S J T N Q Q P S P F M M Q N K G P W U Y F Y O H U H P = M V N T H C Q C N L d S K B Q W Z T S M L M F c U I F P J M = Q I Q ] P F A H D G M ^ Q = K Q S K Q R M G N J H ^ R ^ D O W W V K R J P K C N R \ K K H E Q W T I F L O O A H C I H S I Y D : M V D F L X X T M K V M K K G S I R E > H S L U X I J J [ K X X E Q T K G b M Q M R T G J H M X H O L H N P O I Y I