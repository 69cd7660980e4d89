SIMPLE  =                    T                                                  BITPIX  =                   16                                                  NAXIS   =                    2                                                  NAXIS1  =                   96                                                  NAXIS2  =                   72                                                  EXPTIME =                   60                                                  DATE-OBS= '2027-01-06T21:00:00'                                                 END                                                                                                                                                                                                                                                                                                                                                                                                                                                                                                                                                                                                                                                                                                                                                                                                                                                                                                                                                                                                                                                                                                                                                                                                                                                                                                                                                                                                                                                                                                                                                                                                                                                                                                                                                                                                                                                                                                                                                                                                                                                                                                                                                                                                                                                                                                                                                                                                              J Y P [ P Q F I E ] X L U I P V I K P _ M V X V S F D V W P G P Y I H J H O I S R A M J R I B E Z Z S R H E L W < P R V Y C W G Y @ B J S V B R Q J K _ D D L I I Q U P Q T S N F G C G O N A M V O S V N Y S S R H T M S _ V K E C Q \ Y W U U P R D K S = D F P Q R \ L B L Z R L R A L M O V U ] D S D M J P W R H Q L M [ ] R T J E K O H I T S P M L F = j R S I J K ? A J M G Q U N N T J H B M M S G M < V H S Q K K ] K X Y V R K S P S V B P G ] U O J K M \ E N K M V @ B H O f S N C N T E O T F @ N S S N K P P K W K V L T \ @ ; B S 7 C F M I < W Q J O ] M U ^ U G S V [ U N V U [ L X B T D R S H H B V W P L P P E X X P E I ` J D N N O S I O C W S V H Z ; X J E \ V ^ U N Y P T M V ` G \ U [ T S L K ^ A L G F @ P : H Q ` X U H Q O H ^ [ R H U J J [ V R L Q L _ T G @ J L U I M @ [ S S F U O _ S H Q R M S I S J N R U < K < P W T R L T T M O N ^ W R P D P C A Z R X d O K _ U U O Q H R S V X L J K E F N K S G N < G E R I F N K M O L O Y D G S T H X H Q Y M S J Z K G S g O K X Y I K P X I O N W : W J S G O L D \ H U T J R Z P ^ Q Y K O Q @ M K P N H Q I J V \ L O U J Q Q B X U F K S I N R I ? T C J F I B X U > V R K S I X Y H ] G Q C W Q Y G L _ J O \ K O K S O ^ D L V X L T Y C R T [ b Q P U C G W M M R D S G V K I ] R S I L A P Q P U ? L O S L Q J R Z [ \ \ S R H W J N X U V Y Q Q K N O Q F R Z S O C J S L K J K M L Z A L C V M L O K M O F H @ O L D M Q S X O P G Q O L W V O K N ] I L J G M S V T X W R L T N U P D > Q T S O [ E I J H W R ^ S S F Q R M O D R O E ; U S K ` R O C = L I P G W 8 M D T = K T U J N T Y P U R N T V I K Q W Y P < K W F ` Z ^ N J K X Q P J Z \ O ? ` R L W O I T O U I L R Y E C M T U Y A V S K [ M M J R L V N V U [ S M \ V ] T N K E G I V P X R F R Z L L [ W N R S F G X J V K U F C I Z P Y S J S G \ K U [ 6 R ^ T N M Y N [ S Q H M K R Y P W R L N V L R Z U M S M R N M Q D Q M F N U E ] ] N M F _ P K W E H N L N X L L R @ L c I Z Q V S [ J O O Z Q O : ] N U ^ \ I ^ L T D P E G O ? N L _ K D T H Z I K g O J L J L I T Z O W A Q G Z K Q I N [ O R P Y L l F Q @ N L J K \ L K ] N I 9 W I J J X O S H R G P U L \ O E Y O D V J J Q Z Z a Y Y S = O Y P K O A M X S U L P R S D ^ K J Q B T M I O W I V K F B O L ] c ` a P d R F ? L W M D O F F Y U E I I A F N I V P F O L Q P O X ] L _ H Y V B C T T U Q O H a Q O U O U S X V w ~!-!  ~ a R O I E K L i D K Q T b Z U J U P G M I P K ^ J C Q G H Q D B \ ~!K".!~!  X H H Q L S I N F U T @ F b O [ O H O O O T L N W P S W Q [ K Y O K M G O [ B I P D S E S Q F P I X > i ~" %T(|&~"Z ~ U S K 5 R I L U P Y J I K P S O A 8 M N E S S J O E O O N L X ~"~(P. +"$`!  Y E S U L Q P P T T ^ N X = V U K H N L Q R W Y R O T W U T F V L @ W a R T \ J M Z Q O W R P M G I T!4&~6~C~:~)/!~ r T M S D J D O S H G O J Q P S K S Q N L R R X O O U K O J c!0( ;xP F . "~ w N V F G N L K W K P H P D H = R K O J M Q > [ ; R Y @ S X H L C J H V U G M [ M K O [ V U S K C Z s" -~Mjh U 2 #  e F @ A M B Y F I ^ ? K Y M Y L A M Y H U S N W E Y Z R W J `!~, L~l~\/61$  ~ X T C F M P ^ V O V Q T M C Q Q K ? W X N X A M l T Y W O W M F < \ P T U M P P G A W P F W D > S ~" ,@J,b5Qr0~#  w R V N H \ P T O U N ] \ K Q H J P Y X U L T [ S R L F N ] d!;(~@LW L 0x#) z N W J M R R H O L ] I K O H Q R T I Y V V V n! !~!Y ~ m U S ^ J O G E [ ] U S O I Y P M Y T ? E P N! %~2c=C5K'z!] U V F G M U B D T J N U ] L G R T K K J J T O I R F L U ^ @ L ~#.+!2~/ %~!% b D T Z P J E Y ^ [ P R Y P M T F R V K E G m!n$~* (~$ !  d N F _ F R F L J G L F U P T K L M T K Q ] s!r#~& $R!~ ~ T F M E H F J O X J R X < F T S 9 H L K X U U E A X N B \ \ J Z ~" #O"~!C ~ Q N I @ T P = > K D J J H ] H M U S H I U R ~$~3}E~B~/,#& ~ R > X M U Q Q Q K X V Q M O J D U O I P Q Q ~ ~!  ~ ~ W W M G D O N Q E M P C H R G D : L J S ` W ` R S W N L T S b M a ` h l u S = Z O D K E P U = M E ^ V ^ Q T G E O V N L ^!4(6C e~_~<M%~ ~ X S I N P W [ \ K H D S \ ^ A _ O S V L G K P W O S K O P Q R I A P M S T R U M K Z F S J C M L P Q L L \ S H R J R G S h Q P P [ B W D R R O W T L S C H O N X D B F W L E S \! &~>~[UX:8I%  ~ H I X P R F ; W O Q G P C V J A H M O M V M P U ^ N O P U T [ S Y R U V Y T W J X J = S W Q F O O O G \ _ S V J Z B a K K K H Q > D N V E _ U D L L [ Y ] L K M F O I U I R Q Y ~# ,R8 6 )|"  ~ M Q Q L N O R G ; [ [ M M N S V W I K O K G F D Q R M P R I ? K R Q O C \ G M X P T V I V E R Q H N Y R Q F K L U P K F D T L H N Z R ^ O F H S [ S Q S ? J [ Q ? H C J Z R c P K ~"t$t$r"  ~ U U G Y W P E N J R _ V T M L ^ R N P L O P O Y \ W I D Q J P L I D A Y F S M ` ` E R P N O G I Y D R W I O I J P [ T @ N L Y G S E F M S D W E I S @ U b K F Q E G J B Q N P Z H V c x ~ ~ v S F N [ > X K E M V Q Y a E R T F I Y T H W A P F ^ ^ _ > J B K L M ^ C P G I K J K S I X ^ O S M U Q V R I ` L L L H C I C S I D Y S G _ L M S E P T V @ K H X H R H A K > W M N C U I Q P U Z P X K T R A V P 8 J Z O J K ^ Y M T @ P M ^ G Q G E ^ ? T J R F H Y N P I O B c H L K P K O X H F N Z E N D R O R I [ J Q P J U T X P F ? \ U L I V S V V K T J F H ] ? B U \ V X U \ M C Z O E H N 8 Q I K F G L R H T P G N F H R J M R W R h M S L D Y S I U T ^ C L Z M A F \ D e M X Y V J U T W L U T H ` N V _ N B W L R R G K Y L E M O I E L L F R M T G _ J M L O G I N S I W V V R G J L P Q V G = T Q \ J J T R U R N F U Q Z \ R V R P N Q U I O Q Q E T ] Q F P V ] N S P R V K N D Y R \ F Q < N L L B S X X I P R K Q Z G Q J H J K L O Y P M S V \ X ; C L N P B X G R O [ T M N > N X F P K V K M P O P O K N L K M N Z D L O R E S N R M I F M E W V K J V L R X ] Z T Y K \ P E F W \ N F H Z : I P [ Q E F P N W \ R N K X W U V N R I _ T M J K Y H P c P K Q P H O N O Z P U N G O U X R K K O M F Y S H T H [ R A U X N W G E S R V H _ [ @ b K P W I N K W J W W I U T U M L N 9 L V J G R P ` T L T M J L U L Z K R N \ R X I N F V J S D U K ^ F Q T W G V G C E Q B B C C W I S ] E N O a F G I T W I H I N P M N Q S \ E X V P I L F M R ? M A [ K J L M L O N O C G P T Q O M N N P [ [ P M O J W W M [ L K J P U L Q X Z T U Z N F F M S I R M @ Z N N M L M W _ G G Q X T D P G P Q O M L G N I T Z R N L [ C K S O S N O E K ] O R W S J Q L H V R K K V Z I R J b A M S I Z H J U N M S H K F J A V N Y H J P N T P L T P G G ? O H Q Q U J Z N U P J R N V Q ? G Y M G N D O V H I O Q ^ J > J R T \ P V L K O L K M e H ^ R M P E I M J R Z X [ M N S W O c F O X L G T O ] X K S ` O L Z L Q P N G O D P Z D < J T C B O K X = V L B L F Z P R N I O K ] M K P L O < T N F M Q [ R Q Q W ; I G D E L L E P W T R U P P K M T R F G O K Z T K I T J \ F G F J Q R T V [ V U C L Q V [ V A J B V O R O R P T M P [ _ H F R T F V V Z O X Q = S L F J R ^ V S ] T F K U V P L W C F K g H P R J H U K Z P M S S W J O O R F W T F I F a X G R N F ^ F W R W Q L N L O K E L M J M I R 6 M Z G ] Y Z Y Q P T A V N J M N L S J H X P Q H \ Y H V G J F Q 8 M R G F P U M X I R O C F V > _ P K N W Z K J L J M T D L Q H G D D P R L ^ D N M U Q M \ M A ? F K G M V C I K N N H S ` K L I P H \ J Q N Y R J Y T S [ M c J K P E M H S R D M P O X P b B N O [ H K V ` ] F N O H M L W _ O O K X Z e = N Q K V Z L _ Z T K P B S P U M T O [ R K U M ` Y H Q Q Y B I K a ^ \ J N C W M P O O V R T Z U N N T L T H S H K H S T T ^ W J M Q H @ T J J F Y K X ^ \ ` I K L O ` Q E E L @ R 5 Q V J U B = Y S L O ] O > N O R S O M Y P O N I T D \ O N U Q ] M P I O J P T K N ] N W Z T U 6 B Y J Z R J H T T ` L S O M E S Q Z G I M K P P N D O U < E X W K M Y T V ] S Y C N T M Q ? F N Q Q ^ D O Y O C K F d R M I \ T H J E W K K ^ Q F b Z M N Q H K R Q K I Z Z Q N N X Q O Q H M P V Z Q T W B P H U L Y W Q T W _ [ J Q B C G U K U V D L S J L [ F L R V O M Q V _ M V C W J O T K : W M L Z E U W G N C P E L T I L A C K J L J D K L I ] L L = M ] S T N S F P J R M V ? R S Q B M W J S R G Q T M Y M N \ R P S = M P U T V Q H V O W H C V C F : Q H B J R L N H U A H < V \ T O T P L E L N I P N P = P R L Y C L I M W I S [ O H F X Z L @ S Q R F R T M N P 4 > D L H K P Z Z B V G H X M V M K K [ S E ? Q J O M F N C O T M A W T W L K L H @ M ` O O P \ J M T U B \ P R K K K a Q X W L P X N Y M S H U Q L N ] \ J N J O G [ W J U L I D S _ O B E R Q K U R b O H H J K N Q b @ Y X R X I < N U R O Q J T H J E F O G S U > U Z J M Q L N J U R O H Z C O K P N N K T K R V L S D P O N ^ Q H j b m U E I M S I M J R Y L M K Q I D H c U H M B K a N P [ P Y O U H J R O P W O K U \ ? S G T Z W ? B T L P L Y X X V [ I N N V T V H I H J C G W H L \ S R J L [ \ T P F U I Q I H S J X X w! " !~ ~ [ R L M > c [ X M B S X D L H S I H F F K G N L N L U K Q Y W H J K C K O O P P W C I K > G Q P Y Z J L C H N ? K U O K W J Y K ] Y V V A B T @ c O W ] S T ? P O H e J S R J R ` L v!~&~,:*N$ !  T G O @ \ L @ N M F ? I ^ c P A K U J L I C S S N Y M S 7 ? U K P L ? D Y X J C ^ O N V Q N R O U [ R Q X J L C = C J J U R F R F I Y N Y A O S ; W L P S K G T Y F V Q G G Z L _! &&7UK6D<.~#  ~ N V O G W U U K F Z B E R [ T T L H K U F T S R E K I N E I W \ H N d Y N \ S L N L e Q J L O W L L I P Z C V Q R S Q [ C O ? c M S P J P T W I K L N L H P _ W L O N W E \ Z `!M)~G_h~^~9~$~ ~ E F P M H M O V G L M R Z P K O ? I O K M K T J L J P R G A U L T X G F W c b U S Q S X Q O P E Q Y Q Q K F M O M L F X S R X @ P N H J K Q M W K E N V J _ V L N L G R M O K F!3'~? Z R 4+$  ~ F P S M L W C L d U M D D Q Z R I I T M P U R N R C c [ A O J = D _ P m! !~!s!  n T W D Q W O V C S V I U A Z P G N [ R e K S Q Y Y U L J T G O I W L G L K M d R _ U B R L K P ~#>+~6 2~'Y!~ l H P M Q Q C L I M U J X G E J I [ E S E ; N P ; M X P N X L K S C W |!~&v+~* $ !  b R G O M N B P Q F C G V M X K L O N U N Z U J J H T S I ? W ^ T T O Q D J Q M a R H H R I Z T ~" #~#U!~ ~ e L M J [ N b Z W O S V L H X P A F R K O U M ] M U W S M M Q R N M `! & 76J~D~.|#  ~ W F L S P S G T K K Q O J M P I R R I W K K R E M N U B Q O V C M Z O K N F E F P c ] U K ` W N ~ ~ ~ ` L A T V R F H Y N M H P ] = M K J P G Y W X N B K Z X A N U V Y S O I R!p* H\h]_M9w%  ~ O Q ] S U V X V F H P I U K O Q G M T R I A F G L E 9 Y ` I W A S ^ K V P T I H 7 Y L H P L I T K I W W U S H P H U W X K L P V V V W R M K N M K ^ P R \ J U T X O F W B ^ [ a!K( ?~[ R 4 $  ~ N V \ K K M W H A [ S ` U T E U N H Z W c N a H P L M L T O V L G L B I T \ I X Q H L E D [ R H U G X G P K R I K N L O > O K W O H P H L X R Y R E N J F Q H J N E C N H \ U Y ~# ,(5~2~'~!~ e N C Y J U B ^ W N X K F K Y T G U K a L [ ~! !,!  | S O L M [ L B F C E N O Q M S V C U H M T P ] C J \ G N M U Y E M Z ] J W \ H J : H P I \ P \ M R O Q X O T N F C e K P W [ [ ~"I$'#g!i ~ \ J K J K W ] N O J K Q N U X F O P B W X ~" %~(~&\"R ~ ^ O < Z P E E W M T b G S T _ R > O H Q W H U C O R Z R P G D O L O ^ U V U ^ ? S V N W R C S Z K O O U W P B F G c T > @ ` Y ~ ~ ~ a a ? V U J P F F U N = U L R H P P R T O O Z! ' 7KE :~)&!~ k A A I D O C W S O X S K X \ N N T W B R I K \ K T c g R A U Y P < P G a U Z J O L F @ J T C P F K N T L X Z W S Y W _ _ P N J \ N Q N P F P T J W V E X O O K X O F R Q J X L o".-~N'i#U}2-#  ~ N P Y F L M P I Q V N P 7 S L L G D K J P M N R P I T E E < V K X R L L O O M E M [ Q C K T ? H Z I R M Z I J N P D A B C R J K Q P S H C > L T R ^ G K Q F E Q e T L X S S D h" ,~Jrc Q71 #  ~ V K R H > X I T W P W W R A V K W F N K L C 6 Z S S S P Y Q K K S V O W @ N J O N \ N N A R T E R C I Q > Y I I Z O N I N J \ Y P Y H P F M O [ B Q Q R M I V J D Z I K ] G Z L! %T2 <~5~'#!r s E Z I W T H S R @ \ T O P L W R R P E S M G T N V T T ? K = V P M T R N U P M R D O Q F V L E H R [ X > F E B Q V \ D R T L O M P : M D K S Q Q J [ I X W N T F U P W Q Q E M B |!Q#~%~$6!~ ~ Z L G F I < Z M V H P H R U V I [ H L R U W L a Q R Q I = A M b Q H M H V S J L V 9 B N ] U < Q T K N H H M N L B L R ^ U U G T U P ^ L b N Q D N [ = G B d H R K J 8 X H A O R G Z } ~!  ~ b @ ` Y ] C Y N ` J O R U H V P O C P S 6 L S O U _ X [ N N L [ N N G I K L S N H O H S ` M T W V T L X X T M L P Q G Y c R Q M Z W U C V W T J Y I U [ T E V I A O K K Z M L T T V G P _ P > \ P M N M Q W T X < K [ B U H A I J J V Z L V T Q S K M J A [ J N A S R P P O Y O Q R J Q W D I N R @ T ^ I P G N Y W O [ B U X ^ [ E [ P N N K J Y S S : > Z Z Y A [ D L R J B L L I S ^ Y N Q N U O L J Q N \ H O S L T C V > U U V Y U X I B I ^ I ^ S E I J L Q W P J M M I R J X P G Q H V Q R I F P D P T R G K O d V U M S C U K V W [ \ W ? H S L O ? Q E L M L Q M P I X G L H Q ` M S N \ S H f P M L J T D @ E W H P T U R O S W R V R K I S R U H I _ M R J T P Z Q G D O R Z R Y Q X \ U G U R S J Q V P Q V F K F W Q V X P O Q O S F R T R > S W H J F ` N T b X E K K I R L I Z N N L N L U S C L W ] P N O E K D Y S I ] E X Z Z I K ] M Y T W H P M H K P E P U T V T C F T U S J V T V P R J B O ` T a M C T P R P R I K R L R F I = [ T K [ \ W > S O O S N U K G A W G L J V K O W V L N [ T Q _ B [ O S Q Z Q R Y K G N K E V I A J K ? P V R F O U Q Q a I W J U P U K Q E U Y N G P Y P C J L > S A X Q R F K > L U L C O N V K E Q J H P F ? L O P C N W H K P D P S I X Q ^ C [ @ J K N S N \ a L J P J U G P T I K L E X Y P S X Q O 8 = @ H K E Q K I G E O K N O A S ^ M R [ V U G X R S C < U Q M Q E F L D W N F \ @ R W K J R G D D P c S Q U J O N T H D W U Z K T J G I R A E H O a X B O J R S U N T k M R R R P H H V \ R A D L \ Q L N F [ I > G I F Q P Q O X J Q Q ] Z J S Z S F R S G R W R B G T U D P Q e P M Y J G K W O G J G N R K M F Z L Q M H I U Y Y U O Y W U L F F K O E I O Z L L @ K L L U M U V Z W V = Q Y N T T T : F K P R H = O S R P ` H P O I J P \ [ R P M V E G d U Q ? H M O O V N E Z P W K F N K T M Q N W Q N X > P A N X H O E O Q N M J N Y E J X P \ I P Z L M O M G T P N G E P O I K L U O O [ Q S L \ V F F N G P H M W S [ I _ N G R L M > P C L V X K 7 C Q Q P E K V I Q G D E O V K K X I C I U L X Q T F I E a Q K K U X Q T ] < G P L [ M J I ] P H X I J I Z Y M O ` J R B R X Z P C X R S G Z W \ A Q P Q J M H > Y \ V 7 L H F L E C D G Y P M ] H E D P M M O > R M I G M E M M C S N T M K T L @ R Y V J O U C U R T Q T K G D K B X O I T I K L N ] a Q [ Q V F S X Y B R F P P \ X J J C S V K K U L G P L Y Y G J T V S L E U T V N I O @ C X : I J M R E N T S ^ G L [ \ ] V F Y S J Q J V C K K K F P [ Q R G Y Y B L L _ K I P \ P E N Q G P L i M V ] X N E I T \ N S L O S T U O L ] T ` A