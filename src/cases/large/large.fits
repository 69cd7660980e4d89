SIMPLE  =                    T                                                  BITPIX  =                   16                                                  NAXIS   =                    2                                                  NAXIS1  =                   96                                                  NAXIS2  =                   72                                                  EXPTIME =                   60                                                  DATE-OBS= '2027-01-06T21:01:05'                                                 END                                                                                                                                                                                                                                                                                                                                                                                                                                                                                                                                                                                                                                                                                                                                                                                                                                                                                                                                                                                                                                                                                                                                                                                                                                                                                                                                                                                                                                                                                                                                                                                                                                                                                                                                                                                                                                                                                                                                                                                                                                                                                                                                                                                                                                                                                                                                                                                                              C F X _ F V R R I U Q M G I W Y ? B P T K F Q I J R S ] G Q U X G E Q T S W A I I X H L V S L \ H I R G S G X S C N T R @ G K H ? \ S P Z Q H U J H F Q [ U P P V U N V G K K S [ _ N S \ T D S W H K G G D H Y V Z S P < k U T W B M H N [ R G F R m U L D U P Y O R R R J S L U Q G ` L O W B A G ^ O G I S O M K W R D X e K I Y P U V P H P \ J G J V U L D R J P S O Y P O L T P B J I Z R ] S M = W F L M P T Q R Q I E F d Z P M I F R K B @ I I N K K I E U H X G J V K N T Q L D O Y I H S E ^ N W P W D Y G P D T M _ ` F N O ` J E R S H W E I R O 8 L N L B N C Q N O F P R P U S K ] M B J O G R G O S V = N Q K ] X F U Z H P P [ S J K J R M < T H T \ Z F N L \ Y h I I ] Q ] M L E N P M S U G K X X W U Y S L @ T G U P ; ^ C S T L ? T E U 4 I ` S U O O X O Q I L M S B V Y N C _ M V M ` S K B I O P B Q M R Q V L W T J M T Q P [ N M B H O W [ P T I U W M P W R T ] \ V M ] W P V N a S L E U S Q E I N S U T F V S G \ P K ? N U @ B C S L V K ] Q P I J V [ Q N J M T J R K U J W T L L Z Q @ I K N M V O D Y X Y O I E K O C > ] G \ h C K [ X M R [ [ I M J L W ` Q K P S B O B N J L T L N S L Z W L \ M R M \ [ ? R O M ` N T K J Q R M Z M W V E _ R Y N H R O M G C U S V Q X M ? P ] \ N Y L V [ ] E \ P P H Y H Z Z J Y X G M 1 E X E H C [ U L J U U ^ J Y N I V O ] e V L M B [ G R Q Q 7 W R P L H T S W f Q Y U Z P N Y E P V J X K Z T A F U \ V W U A Z ] A H G V G I G Z K H P ] a \ _ X W r i O J K U > D C K R R Y N M S Z J g L R ^ P C R W P U L O T T D K V Y P K ? N O ? Q D V e W ` K b N ] ] V [ k n f s ^ e r K H [ N Z R T J b Q L V M I L P T R M V U E X A W D = P ` V w q t ~ ~ g o Z X [ M W M L E T B T O K N S P U P c T Q > T Q P X S D K U P K X R G b M Z Q D E I H X P @ I K a [ r ~ ~ ~ ~ ~ ~ ~ ^ ] R ^ N V E X H H A Y K ? Q S ? L U M K M B 7 B G [ L J c ~ ~ ~ ~! !  ~ ~ ~ a T U [ M M @ J T U K V J \ L P U Q D I [ G L T R O Q \ X M A S J V C V S W J W S J > Q V Z _ l q ~ ~! !9!3!>!  ~ ~ d ` S E \ N Y A U V M Q M P I D \ B U M T : K L X S C f | ~ ~! !~!~!h!h!" ~ ~ s V K E L 5 ` @ B H J P U M P L ; W I X S a E C J _ X W S M @ V T C J I T V I K X ^ S G P \ a ~ ~! !~" ">" !~!J!  ~ y c G N W c V 9 L Z _ J ^ N R D ] G R O O B K T K T d ~! !6" "J"~"~"j" !J ~ ~ l k W X M P [ L N I R N V L M G Q N P ] Q ] d S V Z T Z G N N D S B M V L \ J V B Y N \ T c ~! !v"5#,#^#\#@"U!~!  ~ f L U L N @ f Z P I M U J F O Z ] U Q N J U = V ` h ~! " "~#~$a$O#~# "$!E!  ~ _ T R Y F P D I F G ` S C K J c d X j f c p ^ Z m M S J Y Q L O T V N P P O K L \ O W f ~ ~!M" # $1%-%8$~#~"U!z!  ~ g ^ P U ] a G W B S \ > T N J Y W I M P \ Y N g ~! !^"1#~% %~&G%~$~# " !+ ~ y d Z Y V U S Q d M Y Q Y Y Y Z X j ~ ~ ~ ~ ~ ~ x x n W P S L I ] > J U Q S K J Q S _ t ~! !w"b#~%%&l&~& % #U"$!  ~ o b X T M M W N Y ^ R C L N V ; Z d O S O K > a p ~!]"~$2%~' '~'~%~$5"~!h!  ~ [ R T X [ O I K L U E R N T M h p ~ ~! !0!%!  ~ ~ s g V B X G T I ^ M O C M I T M X \ ~ ~!~"Y$ %~' '6' %~$ "~!q!  z b Y N X O Q C I M P [ O M C C F J M Z Z J H k v! !u"]$ & '~(~(1&~$~# !~!  p c ] M Q X L [ D U V < V O [ [ u ~! !~!~" "@!~!i!  ~ ~ ` ` K G H L N K M X F X H H Q c h ~!>"D#~% &~'V' &^$G"~!~!  ~ ` R V K A R K V B J J I 7 U A A O N Y L V O V y ~!J".#~%t' ( '~&~% #Y" !  ~ x W P S ` W ^ P Q \ P ; F L q ~! !A" "~# #9# "A!~!  ~ ~ ` B e ] V P H Q V \ F J N F R a ~! !~# $N%~&q&:%~$ "~!~!  ~ e S Q b M O O J ^ F L U K I P S Y P W ] N V H i ~! !~# $W%~&~&?& $b# !~!  ~ v Z I ] J J F Y L Q C L Q o d ~! !~"y#~$j$~$l#~"~!~!  ~ t T M W L T H T X P C U U J Y \ z ~!T" # $7$~$~$## "A!]!  ~ b V W P I H U U F L U Q J c ] H Y R L O ^ L I _ | ~! " # $ $~$~$e#I"H!{!  ~ d M P P P X E Z L W F Q M b | ~!-" "~$u%~%~%~$~#m"6!  ~ q ` s X D N K M I O L P V N I [ g ~ ~!O" "~# #X# "0!~!  ~ y V I V ] O Q U W B P K ] < U X E W L T N O P U X h ~ ~!C!~"~# # "~"G!~!) ~ w d L K Z ? S T Z I J P O T Q _ ~! !~# $~& &~&~%}#~"~!s ~ ~ h W K V M b I V O Q W T N A M ^ o ~! !+!~" " !~!q!* ~ ~ l R Z J U H N N P d J D V W Q V N G H K Q N N Q P V d ~ ~! !X!~!~!~!j!  ~ ~ i Z S [ G [ L Q U V H [ W K I ^ ~! !~# $ %D&H&~%g$ # !~!  ~ f ] Q W U V ] V W T J T [ V R O U p ~ ~! ! ! ! !  ~ ~ c j Q K V S L H C K X W P ] N D [ E H E I V V ] F M ? g b | ~ ~! ! ! !  ~ ~ i Y P Q R S I U Q G S U F V R R i ~! !X"8#-$~%O%X% #~"~!~!  ~ j Y K W D F Y M J S a K I G > K V [ e ~ ~ ~ ~ ~ ~ ~ x ^ W S ? V G M B B P E Y S W T < R O Q Y L N P T @ K L H O i p z ~ ~ ~ ~ r l W d F K R I A L Y I M [ D [ H Q g g ~! !~"T#A$%$:#~"~"*!q!  y d ] R M Z K A U L E M K ] U I > U T Y N ^ j o d l e c Y K X J W R V D X L < K O G Y Z J Q M G M L D @ S K Q K V V R [ ` e y c f R Y S @ M W M F Q M O N J P E Q S Q U ~ ~! !x" "~"~"~" !~!( ~ ~ j V k H X C C B T L V L I V I R N E P Q U Z X _ X V Y @ O O O N T J T F J [ M R I J P I [ ] T E P S N R T N Q V P U S a K W ] S R B M K K _ [ J N ` O G C S M A N ] O R ~ ~! !9!q!~!~!N!  ~ ~ d Q I M I I K S R D _ M G O a U N T K D Y d b U T W P N C O E H V K M T I K J J J W T K A T Q J L _ L Z L W P B O I a Y R O L K P L T K E F S Z M B S J J T W ^ ` I > R V T o ~ ~! ! ! !  ~ ~ o d K P C R P M ^ O C H H G C R P Q L O V P G W U N P X O W S [ ` S L Q J H P N _ E M J _ Y g N V L K D W T ^ L P M J P Z L L O S I R T J [ M O F S J J K M O C Q N @ T F T Q X l h ~ ~ ~ ~ u q X M b Z T M O V R O K ] ] X F J K D J W S I Q D [ G R G M D S V O P O V N V : J L F S R \ G W U I T Y L ^ F L J J H P W a D M R = L E N F ] D S L R ? R c Z U ` [ W = Q I R K W Y L o ] _ m g e I ] L P R I D T [ O e M K N G ] N L N M H Q R Z C I V R E I X N K U I O J 6 P J D W M Y [ \ N H Q I S U U X W M Q Y A J Q M R F K \ A V Y H K ^ V ` \ U G X R \ E L W H P R J O N Q X f E G R ] \ W L K W S C E V O P ] I V M R N N S O U O Q \ L T R U X A U C I I U D R L I W N E L Q I D L N S L J Q O C P Q b K U I P M M Q M D A N F K O Q H T E W I W T R P P P S @ J P K Q A O I W Q P H H Q R P X Z Q W Z Z Q O [ S = S I T = S G J J P T H K M R ] ^ X J > X I H X Z Q Z O V c L U O Z V Q _ I H Y G I P S G > K P N = K I M K F P I Y N K X U I U H N d Q W V Z H Z H H G Y Q ^ L N V R L L T U W D O L Y I \ W ] J I R Z T Y S W M W R G F N Q G H [ W J T M A W J Q Z L R @ S ] X U Z W H V J J R E M R L M P J L W S \ L Q N W L R Q E D H L O K P G T J Y W T V O W I P ] N G T M K M N C ? g @ W U L M V O R P O I B R P J E Q K E Q T V E N O R N D P S Q I V M T U G \ V G G P R K N _ ] W P @ K X V _ X L P P N L H O I T U L G M C M X L F Y Z S \ A N P P S U V E L U ^ O S L L [ a P L I M D Q @ P I Q U V D H G T C B = Y O J H T J V P M I U Q C O L [ O G L V P Q K O H I J Y N W M [ P U K X b U U [ G Z S T Z S E G W V U V Q A S H _ I T I I T G P Q F Z F E I T V R _ G C S T L G G R P J R L Q H J L Z Z L I I O H T E N I T K V K E S K M Z H H N U K R R R P V X R S S J [ I P R J Q N U M X S [ C X J ] ` N W ] b F E H V N L M @ K K N S J I J W O = L U D S J T R M I C J T H I ^ N H M Y O J N T Q H U ? M 9 N J G M O P A H B \ Q C Y M O K E Q D F [ E W T G @ J ? Y S P L K [ N ` L S E P E K Q Y I S Z E J P M O H S X S Q B Q ` P G J N f G N I M U K P O J I D M I b K S > ` S L O @ B U L O H R M M M P I Q F N M J I Z F I c [ M ^ [ L P R Z J U X L L P H O C F _ K = Y S O \ L O H Q J S P U V N @ J X V U L Q H O F N J H F D Q X K S T G P C P G V F L F T J N [ N H R M M R V N N N R M U X Q L M P K S G I P I W L A K @ J S U M O O I G S T X O Z T W R L V F Q J F N \ K D N A F I < N F N R K P > D G P H L T R A V M K a R B S \ P P E X U I L O O Q B V L U M W V J M T Y L P X M J Y Q L [ \ R O W V T R D F [ U V L D J I R Z N M Q X B 9 L P R M [ C V ] O O O V J R G P H K T K X O C O M Q M M E S P S P K U R X U I E S P V Z X G G R I X T G N R > J T O ; M T X N Z G K N V K W k i e b [ U N U I O X T G P I H L Z E D D Z M J P D U N S J R [ I R W Q T V H S D Q P \ Q V R P S S K Y b H N Y P N Z B O N J E F Z T N T Y J X U M J N T Y L P ^ P W \ P K b V N E K Q c f p l t ~ ~ ~ t n ^ P Y J P T J [ A P Q N S P Z S T O Q X P I X J M Y < H S T E R O d H I T a P B R E G U V P O N K I O C X I R U E W N E [ [ _ = X U O J Q P P P K W I O R C G ` J P P N X L _ k ~ ~ ~ ~!  ~ ~ p k W H U K U N O F R M Y C O T S P S M G K M A A J Z I V F K Q K O S ] O N V Y I T R L T @ G G 8 V [ O Q Q P b ; X Z M M R Y F J < H E T A C X H I L F G U V J R O P P T L \ d ~ ~! !%!W!>!;!  ~ ~ X Y O L Q E O U T [ D W F Z A V [ [ H R M L G U ? Z V T J E A P V Y P ` \ T ` F H R S a D K W K O @ Q _ L M N P U S _ P Q D L T K S [ \ P Q ] Y R M L M E X P H E N M M V u ~! !L!~" " !~![! !  ~ \ T U F F O E a I > ^ c O a S N R Q P X N O P P L 8 I M W _ [ a g q ~ s | p ^ _ L [ I O \ O G \ E Q T P [ Q O L Q P I D K M 8 S ^ \ K S H S D F J W F C Y P F W U D \ t ~ ~!6!~"d"~# "~"L!~!  ~ w d G L K R R P O S @ P K C V F I H Q [ M Y ] F D L [ V T U V g r ~ ~ ~ ~ ~ ~ g u Z P Q F L G Y ^ G L L B Q N O G @ J Q M R G T S H B U V V O N [ X J O F D O ` K R P [ ~ ~!;!~"~#:#~#H"~"'!O!  ~ n ] I O L P U M T Z A Q P X G L L Y X B H C H T G H L @ ] ] ~ ~ ~! ! ! !  ~ ~ ~ X N H J V Z \ V U U \ Q Y W L Q L A O Q C U Y R R R Z I E R O N U G L ` U N T P P V ^ ~ ~!Y" "~#~$ #~#\"]!~!  ~ l ] C M L K R J @ L J G R R Q R N X R F Z V O @ G E > d \ t ~! !B!~!~" !~!O!  ~ x K U H H ` K P N C \ V W Q W Z N U a S M T ] Q D X K G L H > C ` E M J L V K Q Z [ \ k ~! !~"~#X#~$ #8"U!~!  ~ { Y b M X [ K R J P F M M T Q V E H X N [ Q P N R @ P P m ~ ~!:" "~"~# "~" !~!  ~ g ` D ] K N T N S S ] H H N S O = V e P L Q L X W P M H Q F Q R Y ^ D @ Z I C H S [ a ~! !G" "~#?# # "/!~!  ~ d f W M V X f Q _ J Q O K W O S V S B W J K K R ? M _ R j ~! !~"o#6$ $F$ # "N!~!  ~ W c Z X R K R Q D D M R O V T R L Z W d j o d L ] L N T U B U T T C P R W E P M ] ] } ~! !k!~"D"~"`!~!I!  ~ b Y R X R C K Q R ? K S F ] N U F H C Q T O Z M \ ` [ i j ~!4!~"~$9$~%O% $ # " !  ~ u ] S K U S N P R N D ^ R Q L T a ~ z ~ ~ ~ ~ w k b O Q N W M b X P U N Z H R P T U ~ ~ ~! !^!y!~!~!<!  ~ ~ Z V T P V B S [ W M L < L U L R L D \ W N H Y F K Y V W u ~! !~"~$ % & %~${#&"S!S ~ ~ O ] P M J N K I ^ M N Y c ^ a } ~ ~! ! !  ~ ~ ~ } c X J Q O M N Z U L E J S T W T h t ~ ~! ! ! ! !  ~ ~ g a Y D Q D W H P P R V G K U X [ L C K P S V S Q R R S D Y t! !~"~#~% %c%:% #h"M!t ~ ~ \ T ^ ^ V R E P I < V M g Y c ~ ~! !)!R!k!@!  ~ ~ h V P K [ F E R U I Z S O P K X Z P i i ~ ~ ~ ~ ~ ~ q g a P B ? L V O Y < ^ F W R [ Y V C K ` E U U N _ N O M U \ w ~!;" "~$ $M$s$ #6"J!P ~ | ] V Q N L R L P W Q L N K i ~ ~!&!~" "P"1" !u!% ~ ~ Z Y ] K G M \ S W D S Z I U P > V ` ^ g { { m Z g \ G ` F F N I L E S W P ] D \ \ C V S H K O T R T Q N I L F N c ~ ~!Z",# #X#Z# "~" !  ~ ~ d O S K P G O ; E M L Z l t ~ ~!m" "~#m#F"~"2!~!  ~ w S A V H V O G K M Q U I ] G H R O H ` I l S Y Z Y Z M [ M X Q Y H Q R D J N O U R X N S L Y I A K K P D S Q M ^ o ~! !G!~"("8" !~!0!  ~ ~ e Y U J P G > Z I U W I \ } ~! !~"[#A$ $J$ #3"?!q!  ~ o D Y K Q K O L N W I K Q Q Y Q \ V N a L U _ W a O ? Y S N D J E ? > W D S W X I N H [ N T Q M O O K L S B T X f { ~ ~! !Z!Z!C! !  ~ ~ N I T M Y Z 9 I ` M Q ] F [ s ~! !~"x#~$U% $k$ # !~!  ~ r _ S U U Z E N K H ` ^ F X _ S V V Y N Y D U Y S S L M M D S M X N L N B M P Z V Q N N Q X D I O L M X J M S J D f ^ ~ ~ ~ ~!  ~ ~ ~ r ^ O N W T M G H N A P T B L R ~! !~"C#o$>% $~$ "~" !* ~ x T ` T W F T G R T N C M H L D @ M M P U N T L F Y Q M Z N M L Q ] Q R C G Q W C _ J T P W O X H M H F M I D J O X \ e j q ~ ~ { t k X R X X N A Q C N W U R Z C V ] y ~!:" # #~$7$ #t# !~!  ~ u W T L V F > O W K U L R < H J O c R L b V R U Z C Q B H T I H N a O M I M 7 S R S K M O X Q X K G H U P C N R Y H i ` Z W W \ b S i B ` N L [ S K K C V T X \ K E d j ~! !a"3"~# # "~"5!m!  ~ n j V L B L X J 1 H R Q P C K R J T T K ? N B G G K L O J K X M L K 7 R K M W L K Q [ O K Z Q L U M Y J T Y P b R Q P L W Q M H P P L ] Z K F V T B B F D L H ^ R S U ^ ~ ~! !n!~" "N!~!s!  ~ ~ \ d X H R K K K S P V B C @ A K H W ] L L K K R B S W N V I Z R O J M X I J R V = N P B D O Q O J M I O F J F R N Z Y T [ V c S b K [ G F A W R H T Z Q f I O P Q \ H \ W } ~! ! !_!I!4! !  ~ ~ e S Z I L O Q T W M B K N E G P H Q L I R A R T O O R [ R R E R H F R N P D L F N P G [ T E K R U Y L [ U I P L ] N [ S U H H Q U T Q S Q O R Y B N O I H O E N P [ ^ T ] d ~ ~ ~ ~ ~ ~ ~ ~ | U Y T T B F U R U J K T A X S M S Q Y \ U M K F \ P P [ P U J R S N J G P W N N Y G Z R R K V X U O M A M W T T Z W R M Z P ; J P K M K U U W R B L U W O M V H Q K D L M ` M Q u b ~ ~ ~ j W ` ` Z _ C L B K P M I C Q ; G O S P M J W ] W ] E Q H = N F K X W ] 9 B D N J W Z S G T ^ O Q R U G [ T N M N N M \ T H L K J N E W G E L E J R V M H I N V S B O b N F M L U ^ O J ^ L i c \ \ T L S S P F M F F V S M W R R X U J A L Y R H > O B Z M \ M \ E R H L K M U D Q \ E E M S W R W S V R _ F I T E G V V V M I D B I V L _ ^ Y P M Z P O V T P ; Y Q L Y J R P b J M U J V d o K Z S Y O S H @ N Z ? K Q O R W N F U Q > S X J W N _ X B R Q P _ I R K J H Y C N N J ` N R R Y V Z 9 D W S U Q F V @ \ N ^ K Q E ] L ] H W ] F J L \ O U U P I a G P W Q E P P T E R F U ` S M P W I P W @ V < S H F P D J \ D J X B R d > S J N B G c R V U P A J P T I 7 V D P P I V Q T F K M Q M V N W I U O P S B 9 _ V W N U Y J C G S O R _ Q Y \ Q V J > T Q M K R V W E S U B L [ V Y U N U R Q M H Q J B R R K ] W J G V P M > L Q c Y ` [ H O S @ O \ P W P R ? K Q J I N G R X N Q L O J L W I _ P E L D U G H N R L R U J I P S > V N J M Q L L R W P M D I J R S g U C O L P O R D F P P K E Y K V P A N L V F J Q L T R K F T I q L N F K O W S M G C M P H c S A B I S S P O M K T V H P V H @ _ L U O I F V N O S V [ Y N D H J N X O O Q L Z O H S N Y N P D e T K Q G L ] E N Y N \ I P K E N P P F R D > W L R @ O S = H G D \ Q K I O K Q X T Q W V S G S W d M E ` B R Q U U S W V W J T X ? H L T ? Q W L J Q K H T J V F B Y S W M S Y L G P V N U O I N V Q Y I J I N \ M S D T J R H Q Y Z F Q U U T J C H R E M M @ ] T S O _ T S D H Y \ ? E O K V W G J @ M h L ` N H F V Y J S W S N Y ` Y N Z ; 7 P M K V E J F U M \ G N J M E X K G Z T T R S I U Q H F L V U [ J L I ; N D G d H R Y X Y L O F K J M [ P S M T Z J Q W N T ] Z O J J Q = B 9 f L P L K K T M O R R R P Z U G H Q X J F Z V P S X R I H M H J < X D T I R W K T J N L D N H N G Z V H F O F O X J V b ^ ; L U D I T Z I H Y : S U T N ? X Q H F V N T V H N W W B L F L R Z P S