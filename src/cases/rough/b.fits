SIMPLE  =                    T                                                  BITPIX  =                   16                                                  NAXIS   =                    2                                                  NAXIS1  =                   96                                                  NAXIS2  =                   72                                                  EXPTIME =                   60                                                  DATE-OBS= '2027-01-06T21:01:05'                                                 END                                                                                                                                                                                                                                                                                                                                                                                                                                                                                                                                                                                                                                                                                                                                                                                                                                                                                                                                                                                                                                                                                                                                                                                                                                                                                                                                                                                                                                                                                                                                                                                                                                                                                                                                                                                                                                                                                                                                                                                                                                                                                                                                                                                                                                                                                                                                                                                                              U Y C T b M Y P [ J N X K L ? E L C F V M P J J G W X T S B U I L O L S S O P P Q V O A Q W H M N Y S K V R F R N X P M K O G W L Y N T F Q @ > \ K T H J V E I S G Q Q O P P W L ] P Q M Y X Q H = @ J M N [ W O L \ I C R 4 A e J Y Q H R A G _ I I R X N O L Y N V S M \ W > V U G S Z I U H J X X X O R L X e D n V \ J ; D Z Z C F V F Z R F N L ] C H O Z A B P S Q M S R B K O > D O K P a E J P T D U N ` B O U Q U U H J R N Y P R J X K T K G Q N Z [ M Q T R J E C P X L Z D D [ R N M N I @ W K V K H K B F N Z P > V O C = I T W V G Y K N P Z X G K L I T R J P K K ] O U Q E X R U A \ L Z D S a b T S S T M M E X T S O \ H S B X A P R K L I K ] I R L L ` P R L D N M D N I K N E R W Y J N J S R J J ] \ C M M ^ F Z N @ E J G P K T Z [ O U O C Z K J H M L W W C K I b F O X N F Q E R W K O X L A R P R ? R D Q M G E V U D H [ Q @ N K M O F P S = R C S F V C R F L V J I I S O 8 E D P F L B Z K O O E M S > Q Z T Z R Q C ` Y V R b O F K S M P L P L P Q F S F P X U O F X F P F Q L V G K U Q R V U Y K > A ] Q Q D N F P [ ] [ O V ? W L H P X T I N Q J V E W [ S E R @ Q V Q R P C T S d K R U M F M > O Q \ ; I T C E I I H \ I e J X I O [ Y I L M O P S K D Z ? U Q F B L G E Q F L F W Z S R A H J J F I P \ F 3 C O D K F E ` M N S X L Q J J D I U ^ ^ K J I W V Q Z W P N L I M G S I L M [ W S S L L H R \ Y N C K N J R D A U G N I U F Q K F Q @ L M Q P X K V P L H U S P @ M O V V O U Q P O O T C V X V Z Z V Z G P S L I F C P Q O J Q Y P Z \ S F T D M R \ P o M W M E J E R I F N M W D J D U N W C O J D U N R K S P ^ B L ^ F N [ E ] \ V G O I W ` W W Z P F I ^ P L \ P L G W O @ P D V K I W K O V K G L U U T R U O I R N W Z I U H Q Q G O P W I V \ S ^ E M T O : K Y I L E I E X S L H H T U F N = G P E C J T I U J ; T B ; Q M H > E T M T Y N C J W E ^ g K R P T I Q N C L a R M M O S E Q V O L U T N b M Q M P P O R X J C Q U M J X P a H N Y D X R C O I B T X E [ T H [ > O ` M @ O Y U G H J G C G C X N O J R X L O P I H G G N a Q X S O F Y N Q N L X S W M M O a ] O Q G F D W P I K V G [ O I A U E O R H P L E P G N Q Z T N C ^ I S U ] C W U U X P K Q K N ^ L b W K R M K I X R V V S S P M K [ I H G ] P R M I N ? Q E F R [ P L S Q P R O V N N Z P f a c a F B I K M Q X P O > H U U J ? Q P M R Q F V D M P W G O R Q P > D U S L S : \ U R K R < Q f G W J W J ` P ~! !*!  ~ R L M F P O J ^ J 7 M U T X L = V Z Z R R Q U L I [ [ U K \ M G \ ~!T"8!~!  e [ W : G C O [ U H R R P O [ S C Y X G B V J R M S M I _ e R P Q R Y a R J N U ] L G R C F K S ` [ V S w!~%g(~&~"S ~ L K H E I A P A _ D N O M I ` L Y N V J Q ^ S \ A V [ K P ^ Q ~"~({.)+?$E!  ] S Q M H O F R R U O X Q M R W [ J O W O K P ? M J W H R R G X U J O B U L R S Q D L ^ Q U ; G b O `!9' 7~E :~)~!~ s K T O ` M L c L I P N R I Y R S A D J Y H A E R I N H Q T c!1'~<rP3F=. "~ p M L R E J U O P D O P K V O I K O I E V S A U Q U M L J O P N V Y G T R D O O R X N J L C T R E U y".-PM h T~2 #  } T L N M Q V T B a Q V N H Y G Q V U V O G P X N K B ? P C l!~, L)k~\~5~#~ ~ J P W U W [ K S T Y Q M M L E V S V T ] U G P Q _ Y W ? S R V K D I P L P F T C N S U K J B L K O j" ,YK c Q~1 #  ~ X ? I J G P J S S C O S T F O G E N L A D L Q Y P S X H J ^!M) @OX L|0~#  ~ ` B X R T T E U D U P F G Z P C H F M C A W y! !~!C ~ \ W J = S E C F G G F = E M S V e L L J U K V! %d2 =:5 '~!j l G a J I \ S < Z L H Q V Q R W N G O Q X D I N C S M I D J J ~#G+o2~/R%~!7 U O P T I L R D H N a b S Q N P H P M X T L `!k% * ) $ !  e F R M ^ Q Q P [ E J I Q S J c J E S ] P N o!]$ %~$U!~ ~ e X M P K P _ R W O A Y L P M L L J X I H C C > : T N R P O L ` ~" #H"~!  e H N Y V U Z = N P N C J Y K Z D J S S L M M ~$~3 E~C /~#  ~ N P L S J J O R W M E F \ Q V C L R X P B E d ~!  ~ { Y ] ` Q P M V O H T M G A Q I Q S F V U H @ M Q J P B D [ J V N V _ h ~ ~ Q R S O T J Q J O U E X M R R T @ K P U H L R ]!@(BC f `g< &  ~ Y O E T X U V K I Z V S J W @ B T H F Q W ? O K S R O H R E S P ] V T V O S ? @ J @ P I S > a I U O I O Z S 9 W G W @ L ] V d F Q K K P G L R I O L R a Y U P X _ I L L K X B ]! '!> \ X~8 %  ~ R J Y @ Q U T C V U M X _ M T I E E O N N > M V Y P S O L N > T Q H O D N E Z Q B D Y O F W N L H G b U \ ; O R K A W Z G O N K F T T Y S V H F J V J R I I R M Y W V F B O O C ~# ,*7~6 )~"& ~ P F G O H Q Q K P Q O R L [ F G T H A U X D T V J U V \ > G J K Z K N U X J Y > F R O K ] T L T N 8 W J ] G S ` B F W P F M V Q Y S E Y O Q V \ X N I W ^ K N R \ B d R U L L ` N ~"~$~$~"  ~ V H > ] G P Q h K P F O S 4 N R Q K J T S Z X K S O [ O R T @ E B [ E P K H P U M V F ^ U K W T P U \ Q S T K L O N K S S C P Y I Y ^ X > W C V W L V A a T < _ L \ M R R K J P N d J ~ ~ ~ y a L U R S P N G J V T M M @ R I M G T K L Q U J G F O I Q L Y V U M X Y S Q L I M R : T D D A C [ L R M [ E W W F M Q M L S K M 2 Q Z R Q U H R e J F L H ` J V R Q P W M O Q M U G U U V Y V V R ] I K U R T Q Y C J S = U M M R U S ] Q J M V Q W K P P Y K X H O L [ V O O R O V C G P N T H [ S > E W L Q G W V W N X T G H S M L S G L M R V N N V O I O J L T N G c T R R L W N P A [ V > H I @ T K R R U G Z L ` S B M G G E [ V U [ H A P [ L S P U Q R N N S U S [ O T O V ` M I G O A P O M P B S U Y R Q F B O ? V Q V K F S A O P O E W K ^ E O F B T D T O L U W ` [ [ Q ` D C b C U R ` O M J N N D S U S O R Y N S B T L a S X V G Q U T Q Q L O K R J R M T U Q G Y Q \ P R Z \ V F Q L [ \ [ T [ T C L R U @ T E I N R F F G ^ g K I L T U N S N P T X Z \ X O K J N M K J V C O ? ] X L J N S G N G W I R F N I Y \ O X K D K T b N P Q L M O e Y M J Q C F W Q Y U E M G C A V J N V R K L G _ K V L C G W W V c O a T K X P L H G G N T P Q E @ C N L O a E L N N W P M R \ I Z R O P K E a P R C N _ W K I S R R I K E U I R Q ? J I Z T J V I S H F T L N P J Q = C O G L _ S S U ] U H Q Q S V L Z Y G R U K J I V \ V M V B T O M H O T L E L T K T R M Y N I L O P O J O \ J U J O K X ] K P J U M N V O K N [ I \ V L M Z E W J K O X M V O P Q Q R T M R R M T D C [ _ \ H J b Z > G \ U R F Q I G G I N Y K W Z P O P X B O E P M H E X a S E U V L R R J Q R R G P C G X C M Y O ` L I U U J Y R J T Q S I H U < F D c K ^ M F S J O E H G A T Y P I E _ O 5 Z Z A N M I R E S C [ H ` Y X K J Q P W T B K T E J K U X T W M P Q M R L P V O T Q O L K X B W ? M H K A L Q N N D I V T L N ] L G S G N V \ ^ K J H O I S \ Y J ^ W H M F U L W H L O L S X K L O G W ^ H U W N J \ K O X O = M N R N Q R _ P ? ^ R R M N D S @ O @ 9 I H O J X X P P L J K G V K b M Q I G O O K M L F L T P W Q V O R E P = e J K W H J R K S R _ T Z L G U J I \ Q N P F G T X A X S Z Y ; C \ P N [ X P V a N U \ T M V d O M Y \ U K E O N G Y G K R H O N U I D @ M M T O H E X H O H N W D I H > K N O V K ^ U Z N S V B \ R Y Q J C F X _ F V R R I U Q M G I W Y ? B P T K F Q I J R S ] G Q U X G E Q T S W A I I X H L V S L \ H I R G S G X S C N T R @ G K H ? \ S P Z Q H U J H F Q [ U P P V U N V G K K S [ _ N S \ T D S W H K G G D H Y V Z S P < k U T W B M H N [ R G F R m U L D U P Y O R R R J S L U Q G ` L O W B A G ^ O G I S O M K W R D X e K I Y P U V P H P \ J G J V U L D R J P S O Y P O L T P B J I Z R ] S M = W F L M P T Q R Q I E F d Z P M I F R K B @ I I N K K I E U H X G J V K N T Q L D O Y I H S E ^ N W P W D Y G P D T M _ ` F N O ` J E R S H V E I R O 8 L N L B N C Q N O F P R P U S K ] M B J O G R G O S V = N Q K ] X E U Z H P P [ S J K J R M < T H T \ Z F N L \ Y h I I ] Q ] M L E N P M S U G K X X W U Y S L @ T G U P ; ^ C S T K ? T E U 4 I ` S U O O X O Q I L M S B V Y N C _ M V M ` S K B I O P B Q L R Q V L W T J M T Q P [ N M B H O W [ P T I U W M P W R T ] \ V M ] W P V N a S L E U S Q E I N S U T F V S F [ O J > N T @ B C S L V K ] Q P I J V [ Q N J M T J R K U J W T L L Z Q @ H J M L T M C X W X O I E K O C > ] G \ h C K [ X M R [ [ I M J L W ` Q K P S B O B N J L T L N S L Z W L \ M R L [ Z > P L J \ K R J I P R M Z M W V E _ R Y N H R O M G C U S V Q X M ? O ] [ M W I Q U W @ X N N H Y H Z Z J Y X G M 1 E X E H C [ U L J U U ^ J Y N I V O ] e V L M B [ G R Q Q 7 W R P L G T R T a J O I N F G S C O U J X K Z T A F U \ V W U A Z ] B H G V G I G Z K G N Y Y Q O G E _ Z G E I T > D C K R R Y N M S Z J g L R ^ P C R W P U L O T T D K V Y P K ? N O ? Q D V e W _ K a M Z V J H N K C Q F T f F F Z N Z R T J b Q L V M I L S ` f _ ] V E X A W C < L V E W G C R N A R J O X L V M L E T B T O K N S P U P c T Q > T Q P X S D K U P K X R G b M Z Q D E I H X P @ H H Y L R L X e U = N S C N L \ M V E X H H A Y K ? R Y j! !~!~ ~ c C 7 B F Y H B N \ L U I W P Q U ` I I P Y M M @ J T U K V J \ L P U Q D I Z F L T Q N P \ X M A S J V C V S W J W S J > Q V X Y \ P Z = Z Z M X G G E @ N L C \ N Y A U V M Q M R t!~&~+d*B$(!  G K L X Q > T S O B G \ P A W Z I F U K H D L 5 ` @ B H J P U M P L ; V I V Q ^ B @ G \ V V R M ? V T C J I T V I K X ^ S F M S J L P J [ O Z L P E W J N R B M V c V 9 L Z _ J h! & 7 K~De/ #  ~ D K S H J J C K C Y F P S R O P J Q Q a T W M P [ L N I R N V L M F P L L W I R W H M S P X G N N D S B M V L \ J V B Y M X I C N J B G \ K J b R T N J E A Q K N @ f Z P I M e!a* G~j$_~9S%  ~ M U < R R D B F N G Q U K I L S J R T M N Q Y F P D I F G ` S C K I ` a Y m ] K N @ A X B M G X Q L O T V N P P O K L \ N R V X I U N M N \ W O N H L L K P W N U ] a G W B S i! (2?~Z R~4?#~ ~ S \ W J V W Y P E W K F P T U @ V U N V Y W Y V U S Q d M Y Q Y X W Z |! !~!~!  m N J E T Z N M R L I ] > J U Q S K J Q R Z a X Z V N K L V J H V P V ? M L V T S M M W N Y ^ V ~# +~5~2 '~"  k U O J : Q B A D L S J B M ^ H S S H ^ L K N S X [ O I K L U E R M R m" &:+~* $:!  ^ T J Q G Q M ? W F T I ^ M O C M I T L S M R G ^ G Q S I C T M O V N R J R T M W N Q C I M Q j ~"9#~#5!p ~ R Z Z I D [ J h T B H E T R U T ? S R T 8 M V K P X L [ D U V < V N ^! & 7tK E~/ #  ~ R M S L R K W H G H L N K M X F X H G M V E Z N U M > O N L i P S O V M M L T K A R K V B J K R W ~ x W S N Y L V L L T P X O G R S K N N U [ T I N \ O N R ` W ^ P Q \ P ; D S!~*8H i ^~9 %  ~ N G G D \ X P > c \ V P H Q V \ F J M D J H [ K L L R M W Q ` J [ M R U P M P b M O O J ^ F L V L L S T Y P W ] N T B Q N I A U W Q P B W S T N O O Z R G ] I J F Y L Q C K O q!#($?~Y~Q~4 $  ~ W V N K N J V J J V K T H T X P C U U H T N S ` _ L J Z J P N H W R V Z O P V O I H U U F L U Q J d ] H Y R L O ] K E Q S \ G S X P M B W K L R O L N F N O P X E Z L W F P K \ ~#%, 6 2 '~!~ a N U P Q 9 F G P m W D N K M I O L P V N K |! !(!  ~ [ U @ \ Z G Z W N Q H E T ] O Q U W B P K ] < U X E W L T N O P S Q S N O V L W W D G N M W C L S G J Z ? S T Z I J P O R I Q ~"S$ #`!~ ~ Y V Q = P C ? N S Q J V M b I V O Q W T Q n!~%~(~&c"^ ~ \ O R C L W L P R I W I U H N N P d J D V W Q V N G H K Q N N P M M L H I Q K T B Y N R G Q N O P Z G [ L Q U V H [ W I C I W { ~ ~ \ H N Y I < T J T T N U O W U V ] V W T J T j!=' 6~D ; )@!~ w D T W S S C E Z L J V S L H C K X W P ] N D [ E H E I V V ] F L < ] L O P Q R E Z M U O J K J O R S I U Q G S U F V Q M X P ^ V V G Q P J Q O [ P U H Q Q I V D F Y M J S a K c" - MHhsU?2?#S ~ ^ ^ T U O X N P P > V G M B B P E Y S W T < R O Q Y L N P T @ K K E H X R N P S R N I P I ] D J Q I A L Y I M [ D [ H O \ K [ H _ N R a Y K @ R V T B N V P L Z K A U L E M L y" ,RI\c7QU1 "~ y Q Q H R R V R H W J W R V D X L < K O G Y Z J Q M G M L D @ S K Q J T Q I M L M _ N U H S P ? L W M F Q M O N J P E P R M F ] T P K Q Y R ^ J V [ [ W X P i H X C C B T L V L S! %i2X<~5 '`!f d R N U P P U > N N O N T J T F J [ M R I J P I [ ] T E P S N R T N Q U O S O Z E O V N N @ L J K _ [ J N ` O G C S M A N Z I B S O N P K W X J S T Z I F E L I I K S R D _ M G R ~!c$ & $]!~ ~ g ` R Q U N M B N E H V K M T I K J J J W T K A T Q J L _ L Z L W P B O I ` X P N J I O K T K E F S Z M B S J J T W ^ ` H > O O D K R B O J J M O N N S E N C Q P M ^ O C H H G C U g ~ ~ ~ x U H V T N O X O W S [ ` S L Q J H P N _ E M J _ Y g N V L K D W T ^ L P M J P Z L K N S I R T J [ M O F S J J K M O C Q N @ S E R K K R C ] S N J K T I G ^ X T L O V R O K ] ] X F J L G O [ U I Q D [ G R G M D S V O P O V N V : J L F S R \ G W U I T Y L ^ F L J J H P W a D M R = K E N F ] D S L R ? R c Z U ` [ W = Q I Q I S Q @ [ H H W V Y D Y K O Q I D T [ O e M K N G ] N L N M H Q R Z C I V R E I X N K U I O J 6 P J D W M Y [ \ N H Q I S U U X W M Q Y A J Q M R F K \ A V Y H K ^ V ` \ U G X R \ E L W H O R I N L M R _ > A M Y Y V K K W S C E V O P ] I V M R N N S O U O Q \ L T R U X A U C I I U D R L I W N E L Q I D L N S L J Q O C P Q b K U I P M M Q M D A N F K O Q H T E W I W T R P P P S @ J P K P @ N G U O O G G Q R P X Z Q W Z Z Q O [ S = S I T = S G J J P T H K M R ] ^ X J > X I H X Z Q Z O V c L U O Z V Q _ I H Y G I P S G > K P N = K I M K F P I Y N K X U I U H N d Q W V Z H Z H H F Y Q ^ K M V R L L T U W D O L Y I \ W ] J I R Z T Y S W M W R G F N Q G H [ W J T M A W J Q Z L R @ S ] X U Z W H V J J R E M R L M P J L W S \ L Q N W L R Q E D H L O K P G T J Y W T V O W I P ] N G T M K M N C ? g @ W U L M V O R P O I B R P J E Q K E Q T V E N O R N D P S Q I V M T U G \ V G G P R K N _ ] W P @ K X V _ X L P P N L H O I T U L G M C M X L F Y Z S \ A N P P S U V E L U ^ O S L L [ a P L I M D Q @ P I Q U V D H G T C B = Y O J H T J V P M I U Q C O L [ O G L V P Q K O H I J Y N W M [ P U K X b U U [ G Z S T Z S E G W V U V Q A S H _ I T I I T G P Q F Z F E I T V R _ G C S T L G G R P J R L Q H J L Z Z L I I O H T E N I T K V K E S K M Z H H N U K R R R P V X R S S J [ I P R J Q N U M X S [ C X J ] ` N W ] b F E H V N L M @ K K N S J I J W O = L U D S J T R M I C J T H I ^ N H M Y O J N T Q H U ? M 9 N J G M O P A H B \ Q C Y M O K E Q D F [ E W T G @ J ? Y S P L K [ N ` L S E P E K Q Y I S Z E J P M O H S X S Q B Q ` P G J N f G N I M U K P O J I D M I b K S > ` S L O @ B U L O H R M M M P I Q F N M J I Z F I c [ M ^ [ L P R Z J U X L L P H O C F _ K = Y S O \ L O H Q J S P U V N @ J X V U L Q H O F N J H F D Q X K S T G P C P G V F L F T J N [ N H R M M R V N N N R L U W O J K N J R G I P H W L A K @ J S U M O O I G S T X O Z T W R L V F Q J F N \ K D N A F I < N F N R K P > D G P H L T R A V M K a R B S \ P P E X U I L O O Q B V L U M W V J M T Y L P W K H U K F S U M K T U T R D F [ U V L D J I R Z N M Q X B 9 L P R M [ C V ] O O O V J