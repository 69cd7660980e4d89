SIMPLE  =                    T                                                  BITPIX  =                   16                                                  NAXIS   =                    2                                                  NAXIS1  =                   96                                                  NAXIS2  =                   72                                                  EXPTIME =                  600                                                  DATE-OBS= '2027-01-07T00:50:21'                                                 END                                                                                                                                                                                                                                                                                                                                                                                                                                                                                                                                                                                                                                                                                                                                                                                                                                                                                                                                                                                                                                                                                                                                                                                                                                                                                                                                                                                                                                                                                                                                                                                                                                                                                                                                                                                                                                                                                                                                                                                                                                                                                                                                                                                                                                                                                                                                                                                                              [ T K X C G > Z U Y U K I E \ R R Q M U R Y X P ] 9 Y Q N J F Z H ] G F M L Y P O P L ] O M F @ L S c V G D T W J M N Q Q V b T R I M N V F K \ C ^ D W Y O F J N M L ? O V V V G I E Q [ E P ] T ] O M W M N O P Y N J Y @ H \ W T \ D L J Q _ K \ R X B L \ P J I M [ S d J F K Z B D N N V K J F > I Q V K X K P U I c Y \ G A H P > H V S > D F [ N U K B V T K ] U J T W R S N G D I G B O K G M I [ I X a V W U U V W J J K H Q B R T K V Z Q ^ N U Q X T F Z D J Y V C J S H F Q Q G D W ` N U M L T J K N M K Q B T K I V E J W P T Q U N M ? O P E K _ N F T X A @ X a J B L N K H I L F N K ] e T J Q V I N B N J H _ R L Q C Q E M Q Q J X N V Y M J L F L Y ] Q A a [ D I H E L Z ^ R O Y [ N J K [ B M N X X Z F S L R A K [ W Z F N U Q c R X J > A Y X G Y S I S Y B X Z Z K 9 > E X U K _ S Q A J F I ? F V H W G T F N T U N : J V K V T F V K N O \ H W Q O Z L N ^ E K Z P E T R Q J O N K R M Y J K F a P P R U V T L J K I I K X T F 9 H O Q H N ? V I B W G V G B L K ] X \ a Q Q H P W L W H Q J : Q Q M Q K S [ < Q T J D R H O P T K W Z @ _ K R Y E P W K \ M H T T S @ M G O J T _ N J J M W Q E O F \ P Q J ; M T L R E N S H N _ L D E L W _ P M W N Q Z U I X Z \ K T B D S O M A U S V P M 9 U < K T E M L T T H L V H C [ T A U K ^ K J R K U J J B G P J X S T N H C D T I K V W J M X K C Y K Q P Z V V O Z K I L J S N X L Q @ A E F I J B V ] L I B c \ W H O U P C S H H P ^ F S M J L Y T X S R W Q M O H N L P N T M A H Q C W I Y L E R X W A M S T O Z X W T L K P N X N K Q X U U = D U J U E M U B I ? Z K [ ^ M \ W : O N L S S F S f J M B ^ = E S ] V L X S C R R R N = Q S S K @ T ^ J P ] K F R M J O M S B Y J \ U P S B M V R F M V T R O 8 J L L U B Q K J [ N F J P S \ V L N K F O H N Y Q ^ U m ` U c \ O P J R V O ` T U J Q ] V I [ @ X I L H M U N N N X R O X D E X d c r n n o U J M J T M N W [ ` R U Q Z W V F Y G U V Y P N Q G K D B O M C Q B [ S Y C Q N I L N Y F Y K W O V Z Q ^ ~ ~ ~ ~ ~ m e T [ I I c V L M ? T Q E R F F I P K K @ G D I B H @ K ^ P K o ~ ~ ~!  ~ ~ N G ^ N E Q A V O S R U V S I S U U I ; Z V X Q J Z L W P Z E X K P I R N E 9 @ ] F V P V M K I \ W q ~! !0!\!H!  ~ ~ M b Y e L K H O ? P U W W J T L I V L C O D E E L H G S X m ~!!!~" !~!a!  ~ d M P O V H N W S N S C S ? X C P U F G W T N G W A Q T R L P H Q O K C G V W P L E T C K R Y J w ~! " "~#h# "0!N ~ n Y H M N R I J G ^ W ] G K O N ] G N K V V G T G J P P f ~!{"~#~$z$ # " !  y a G Z J B L L R M G P Q V R R O J E H [ ] W R R O T X E F V J [ S L W D X H O N O L U N D N T ~! "/$ %~&=%x$ "h!; ~ ] ] Q P S M L E H Z P [ K O O U N W 6 O Q U Y U H V d ~!-"q$~' (~'~%~#G!~ ~ t S _ M N M H M D X C B F V J J H D V L b ^ X e Z b I J L H V _ N Q U ] a M [ S D O E P J U a ~!r#*& (~*\)~&H#~"  ~ p B Q L L X D S U H Z S G L P P O V X J [ E J L Q R _ ~!~#~&~*~,~+s({% "~!  t \ U S U I U R _ G M _ X A K Q U F W J b v x ~ ~ ~ g ] V Y R C R K X K P X M N @ M Q X H Y m! " $ '~+9,~+v(B$~" !  } a M @ V M J D H K Q h ^ X M T [ K U B Q P O P K T f ~!~$"( , .,-p)r%~"~!  n p M K S \ P S S W F L L U N \ X W S f ~ ~!$!:!L!  ~ r X Q P S V @ N O X M R K Q Y J N P V ~ ~!~$ ';+ ,~+~( $;" !  p V N K S S K E T N O M L K L K O ? H Z G N X J J W l ~!~#~' + ->, ) % "B!  ~ W H U O T U R X S < I H I Y D K S c |! !~"j# # "Y!d ~ { ` Z F [ K G H T \ L T K C N I K Y i ~!Q# %~( )~) %~#~!~ ~ w Q N L O T V [ P L [ R [ K Y c L R Y Q C O E V B H k ~!6"~% '~)K(~& #~!~!  h [ U U T X U W U C L R V H V N L d d! !~# $~&#& $~"~!J ~ d [ K I K [ E T Q V M V > R S V Z ^ {! " #6% %~% #~"/!  ~ d W K G K Q R [ H [ O g \ F X ` V K Q K F Y C E K K T x ~!~# $G% % #~" !( q c W X X Q P h G G L [ R [ H [ _ P [ ~! "T$~'>) ) &[$Q" !  v a W L Y V P ; L L P L Y M O P P V e ~! !~"C"~"~!~!! ~ d ] J U \ N U N R V G E Y N J G W F C H G \ O H N P \ L h ~! !^" "i"8!~!  ~ q h L R E Q M W P \ S S I B Y V L j X ~!5# & (~+y*~(@% "L!  q U L F V [ P U X O F V Q D D N I F U L ~ ~! !6!  ~ ~ u ] U L P 7 L N Q N Z O L L C _ D S I X J D U P H X E V Z O V x ~! ! !  ~ ~ m V e M P K Y K I Q M E I P Q S 8 Y R a ~!-"~%a) *~*#'~% "R!  ~ F R P M K K M F D @ Z Y L O T F E T I [ j ~ ~ ~ ~ X F L U T B P I M d U I I I U J R V S X C Q X Q P Y V C O M R W T k q p w p d ] K E Q Y I \ B L V a X Y [ S N O P G O ~! " $ &1'~'~& #~!~ ~ q _ Y S Y L U L R K O ^ I N C N Y X I b K R a d N X f J P Q I M Q U C T Y H 8 V \ e H G J O S J X @ D O G M Q Y Y T E R g U V L W V H . N L J T S S B T K K P J V Q O Q [ g ~!U"o$ $|$m#]"M!  ~ d J M \ Q E L Q K U P R ? P S M [ N I J N M K P W [ U T X V ^ N C S M @ X = P T ? O X K ^ a O K Q P O H ^ E G G U G O Q _ Y A C Q X O V F R K N H K E Q M W T U Z T L K J l } ~!R!~"7" !~!  ~ k W S C J W [ C E A W T M D F T Y R P L K @ H Q J O O Y [ F V D R S C ] T H I @ R U E O S N L W M G P N ? Q D T T A C E J U P Z 7 Q S V I i F S I V W ] I \ P L R L G D R S O ^ [ ~ ~! ! !  ~ c a O M I > O O O O K R A \ W D A Q D K N S L S N E S Q P Y ` J Y P R X W J ^ O J D E Q O W E H _ E W H ] < \ J O A J O N P M W E ` R [ L H N U G W E P P E E J H R P V N H E L R e d n ~ y e ^ _ N D I D B O O M P N W N H W @ X N \ F M O [ P > S R O J \ = T P D X W R U T I H W U K D D H J U K [ O [ B A S J Z I G I Q B H H E O M T W S V E U M P Q H N J X L R @ S O G ` W \ Q a R O O M W K U Q W Q B H U [ P I ; S M W b a N ^ U K M Q Y J U F H R J L O _ O F V N L L P L S V W W T O D W H U X R L > F P Q W H S R I ] S R N G F O ^ W O X E E M ] K R X J Z N F E K L P L M [ N O N O U P T _ N D W ^ E Q G N I O _ @ M K A L R O X D K E Y L W \ > I X I F Q O W M O Q U I @ S N K R O S R A Z R Z E > Q W W L S D L J R Q J O ? Q V V H O S W N N U L H U J V K S J B P ` N P O ? V Q C P M X N M R Z M E L O O U R M Q T @ S ] G M c L \ V U \ N I ] D T E P J ] D M V N ? Y W I Z W L K T B E X J F G I I O N K O O M ^ K P W R S Q Q U K R Q Q G I [ M ] W V G T U N c L K U H L O G H T O M ] F J Q Q Q H V I L ] J E O G V U C M O Q K E M P Q J V ? J J U S Q T ^ X T \ N K F V B C T W G G Y : J M G K E J N 9 6 A E H ] W P J H I I T V G U T G G R I O X Z O I G Y L V C C N G M N V N R S J ; S W P T L Q ^ B O R ] R Y T > U O Q M A N Q K ^ R G S ] I ^ K O R O F E K U ^ c H Z I _ E Y [ E G L O W F G M M O Z L Y R G L L M I T H U X R M L U R O < R T R R P J L J C R L Q C S C N C B M @ Q N Q K P O S Y Q L P N N N K Z X Q M O O T O I M V Q J W O K 5 R T [ R X J G B V V X W F J W H I P T W K [ P I N R F J R G U N Z M P O V ] Z K L X V M M K G X R U R Q ? O P V I Q W S H Y N H R M S T H Q M X R V L N N \ I U @ < D \ K N @ R P V E K P E N K _ U S N A K S C K G W N K R ] J A [ I K K S L C O \ N I D V G X S F J G X O T W P J F @ N D J P N D V K Y K K I K S L D G ? H H [ O H ` U W X O F W J L @ M M O D M R K D H \ N L I S U X H H ^ U J J L L L T S X V N C J M W H L W R O Q I F R U Y R O X H ? > P E F \ N Z T = O I O K P M E R S H N M Z L J S O M _ G P Z P I U P > C Z U M C P R Y Y E P Z T O \ G Y O @ J N R D W Z [ Y J K W Z P \ [ P G J N G ` J R G V X H Y J V P E I C H V A C N J A N Y O N H M c M K D Y M d S O S N O V M O K e V H @ U K Z R O E A F O L M E T R Y > W Q O H K X P L D M Y M R [ U M Q P D L C C J [ L Q L P ? V R F F Y X N D U ] R T ? U V S V Z F V C R F H P U P R K Z J J E U T B R L J N M _ N K L A Y E G H Z N W N L X J J K S X M J Q Q Z N D R W G O X K ` M R T [ L X b E Z I F K O Q O K L F ] F G M Z R U K D M U P S @ Z X T I C P S U G O H T O J U : D E F c P R H P N Q O J Y S Y Z S I Z V W R F M Q N O J T P W R N O F O M R T Z Z U H S G Q C O ] H Q [ S H _ Q a [ J L Q T Q S J P G Q B O P T S Q I U ` \ _ R N V _ M S O E J 5 G R W X ] M P B T L \ K S N G R R N P K X T W G P W L D S O O Q R U N J ` U P D Q U @ K \ [ H R F R S [ B W K Y f d R K N L O I Q D ? L M R ; O S I F G ^ S M _ V ; N K X K Y S Q K c S R L M R H ^ N [ P N O E O R L G G L I X X U R Y I ^ I E S N I I H 9 R E X J I V [ R N ? Q U L K K O O A P R H H i V ^ W W E S 9 V P G H d M G K R Z K T U Q P G Q H O S Z Y F @ P D N L U P A O U W F L I P F E Q N V \ U U F H S X R F P Y S R N F > S P F Y Y K > P Q ^ Y [ C \ [ K L R V I M N ` I M K Y S b | ~ ~ n a M I _ U M U Y P E T S S W L B K X B Y G U K P G V Q G Y S [ Y V \ [ H M a J O _ O G W [ H M Q L Q T H M R D W O J Y D O O V Y F U P N S R P O M I H X U X P F B C N F U I B N = Z k ~ ~! !  ~ ~ o L S T J L D V V P R K Q U I O R ^ Z U V O N I C a W M W W O D W O U E c M \ Q \ R I M R L ] K R Q W K V [ C S D R M M K J ; Q X H H Q H L _ > K S M S K R < K N X E Q L ^ ^ ^ ~ ~!+" " " !o!  ~ p ] G S K V R \ N F T T [ P ` E S ] K N Z Y J ^ ] X T 8 I P G T L N P \ U Y Q _ N S M U I R W ] T I c I V @ \ N M K W P M T > J I L P L U O S G V J T G A ^ T W U Q ^ P V T q ~!2" # #~#~"~!~!  ~ V b M N R K M E S R L T P K R P H I S N W S Q D F M Q S Z Y O R N Y ] \ U U ` ] Z P N D > [ H I G L H U @ \ K T H U E K L D T W M F S L R ? M D M S S Z Q H J H I ] N J O p! !~# $y%~%K$ "e!4 ~ k V E R E > A 8 R X L G N ] c V O ] \ A K X ^ U H ; C R ; F M Y _ r t ~ ~ ~ ~ Z X I I J X Y L K W J G J Q I H R A > W D E R T R L X j D R G P H F O N < Y ^ D A I Q < O \ ~! " #~%j&~&4$~"~!Q ~ N T K G S R Q R G K T F X d C V Z I I U F @ V P L F J F J K @ G ^ ~ ~!-!5!D!  ~ | W _ Q O H L E K Z O L U H K M Z L L K Q N H F Y V H B A V Q = [ J J D K J O b V : O Q Y ~! !~#*%1& %~$h"~!E ~ e M @ P Y H G K K K O J E K M H c O @ P Z F H J Q L F [ W P Z f y! !~"~"~# "&![!  ~ h P Q I K H Q I T E E M I > U N V G J T ^ T B L R L L ^ = M P M H N U > T ` R O M I _ i! !g"^#~$~$W#3" !  ~ b O C S R R T P \ L M O S K U K L Y K W R S M J Z N ] K Y L Y n ~!~"~$}%N% $ "\!V ~ a N P V W L I P N V O D A C L X O A N U M G Q E \ T M H R N N J J L N I P U S Z U U i P ~! !w"Q"~"~" !  ~ \ R U O R O U T T Q ] D L E Q [ I R Z J O ^ 9 I W H T Z P ? ^ U z!!"_$P&~(#'~& #l!~ ~ c [ ] P J J M = O U O M Q S V L R S S R X W ` a R L Q M G F M E W I _ O X U J D Y J K I u ~! !,!U!-!  ~ ~ b K R Q M O Q H F E [ E K J D \ P L d V N T [ R S H C R N K J j ~!0"~%I( * )~' $ " !  s [ Q ` X V H d J H V K G P X D Y U X f j t z t P s N O M H M O E I W ? T P Q S P F N X a T ~ ~ ~ ~ ~ g N T Y N H Y U N H K R T E I Z ; V M P K B T I I V R P N L Q d M a ~! "~% 'v) (~&m$ !~!  n Q W K B O ^ P R B N C I T I U ? O a ~ ~! ! !  ~ ~ g X D P U R I Q S S H I Z @ N S K O J V X ` ^ c Z X O W N F P P T H H A G N I V P N [ P ^ L S H N R N W M Y I X ? P _ l! " #z%~&~&~% "~!Z ~ j d G \ V X M ` Q N M G K G O J Q y x! !N!~" " !N!  ~ a _ R = P O T G W R S G P K N Z T H O J ] S \ \ F Y J U X Q O U U M O 4 E U ^ S T H U P I K Q J A U Q O J K S G S S P ~! "G#!$ #~# !~!  z ^ U X K W P J V H M B @ I V R V V p ~!z"f#~$H#~"~!~!  T Z e U L C U O J M N N X m N S D K D E L I W J R P @ L F d Q Z N @ J P N W R I S C N I H 7 I U D ] V O X W R N S Z ^ } ~! !z!~!~!]!  ~ b [ N U F Q M ` I P W N T G W H X \ ~! " #~%~&~& $?"^!7 ~ X R K b J I K L \ J I N L L U ^ W L G ^ G N O K I P G M U R K N P D V B N S T D ` S T B J L L M K P Q U N O R W Y @ S m ~ ~ ~ ~ ~ ~ k U P I P S L S P T J T H H J T W V e ~!F"u$o&~'~'~%,# !s ~ b T [ I N _ Y V H [ [ N ^ R M C Y ? O W O X K D Q Y V X Q [ G S W N \ K D W E R U H I S J Y K @ Z Q T A U a I W M M R H U ` u i s Z U V M A S L a O W N I A [ B K E Y C B ~!*"z$~' (,'+% # !u ~ ` I V Z N O I S L M H R L N [ S S V P U P A R H @ G Q M G H U K A [ P K S _ [ _ K K R N S M I Y N D S D M X Y L N M Q b ` ] R Y O ] T [ O S L C Q C a G M I K P V F D R F ~! " #~% & %w$ "0!2 ~ U W \ L K U G W ] H L D U M S Y J I G O E V J E M J _ Q J F U G N O I V N H P S V G L M N V S V M W G T R N M [ H M L [ R R Y J I O U Q _ H E P Q V R ^ O T Y O Y N R R R z ~!y"T# #~#`"B!V ~ v d P W I V [ H L J Q Q D R E H X ^ J B M J U K I 7 U R A U R ^ J U J J M L G V J T H U N M S M I R D F W ] T P N S M M N Q P S L H G G c U L H Q A H I A N J U Q M a H Y X ] ~ ~!B!~!~!~!*!  ~ Y T L L L R H O V L N O Y E F M P A Y V Z P P H Y L Y = P P L J Y O D O K G I G N Q : S F M G I J B O O J ^ P N M K C [ X = Y F P P I W R F H P C M H T G V P R L ? E V H M W e v ~ ~ ~ ~ ~ ~ c Y ] \ B C a T W P 9 P L N V J G L Z J V R J W H Z W R G M I P Q W T D T X W M K Q V O Z M L J G H S H X H Q O P J K O T U Q ] I U T R P X ? O K O T V G E E K O H T M V @ G W N U T q w s j T U I M W R I O R U F Q F V P U ? R S I N N Q F O K T B L H W N U T U V M M F _ N H F Q Y U O Q L R a Z J Q X \ J G P L U Y D D X H K L E J Q Q L \ M E G F M Y S Q J Y G V K H I L R W m M k U [ N H Q N Y I c A N C E a N Z P K P R ? W W ? L M D J L O Y U F H G X @ H B b G Q J L K O R D [ B E G R P M P R I P X > R K G T R J [ N J M W X U H L E Q H A F J K N O M M M Q S D J X P U ` R K N L R W G M F J R X V Q J G E J > T O S Q U O P \ K U P H M e W < [ S T W Z f P O S L T T E M R P I X I O > M R T Q U T K P R G b L ] O Q [ E E > L N M O S N O M G V W U K Z \ M E D W O J S R Z T Z B B [ Z J N Z R P ? N V G C L N M T C H P C P U D O N = J L W I R C I S Y K U O ] O R P F M G V Q N L Z M F J F = \ K T S R Z K L O ] C Z X C R U I L M V E Y H b Q K P Q Q M Q M K V L U M O O U S V @ = K T V P T \ T H I D Q Z M Y T O G M R Z E V I N Z R O Z P W W T Q U V \ L D I S J M B V W @ Z N V A L R < b L Q V P P N O H X I b F F T N T U F D R O H R O _ P K Q J V O [ T D ? X O L P F g O N S S = ] N F J U R Y O G U L F L N M C ` J W P F F X Q I L Q ] V W S D b S M L C N E U J S S G E C G O V F P Y = T G ] T : H P U C C B K L [ G W S C N K S K L L b K G W E I F M M H P N N Y F ] P B S H T T _ Q O Q P Y R C J R S O N X b Y ` E U R O S S ` b B T K M F I T ` [ W O S N R D R L J U O M I T Y K L T U U J O Y N U S X K F T L I V X N I @ T H L J T ^ C W N K d X F \ U Q Q J M Y Z J M Q G N E N I R O O Y P J H T T T U T J M Q L N P W 4 H F S Z B P G P M \ O I @ D K N A U @ N J I E Q P K ^ R I Q R P U Q [ T W I h O [ Q Q O A A L P S K W F F L a R R T W W K O A [ J X K K O N B O M K K D G P M G V 5 W Q J > \ J G P J L I Q O [ L P V F K H L N J N U S V V N R Q U G L H H S ^ X T J O H Z ] J O G R T B S M X T K H L F U E W K F Q K G V D F N R X R J L U Z _ ; S c M S B F I H H Q J G O X Q E N K Y b Q K \ J E U O W O E U N I K V Z ^ X V U S U O X J F V D A : G O V O O X O Q Q K B N Q G M T K L B N P O ? R N T J R I N R M P K P ^ O W R D I K E L J N L H G P K I W 9 U U Q S Q N Q L I H F E H Q @ U S G M D F I ]