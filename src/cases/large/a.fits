SIMPLE  =                    T                                                  BITPIX  =                   16                                                  NAXIS   =                    2                                                  NAXIS1  =                   96                                                  NAXIS2  =                   72                                                  EXPTIME =                   60                                                  DATE-OBS= '2027-01-06T21:00:00'                                                 END                                                                                                                                                                                                                                                                                                                                                                                                                                                                                                                                                                                                                                                                                                                                                                                                                                                                                                                                                                                                                                                                                                                                                                                                                                                                                                                                                                                                                                                                                                                                                                                                                                                                                                                                                                                                                                                                                                                                                                                                                                                                                                                                                                                                                                                                                                                                                                                                              E B Q X J B R T B O L P P P N ? K ; I Q L I A O S N ? U O [ R E P L H R V ^ K S M M I O Y D T L R K Z W M V O J [ ; M X \ T Y ^ Q U K R T R C L K Q K O O N L P ] Z C H O a K Q L X K L Q : E K P N U N V O N L M O S G T R T Y J O H L U L P P T T X K S Q O V I V R T N P V C R P E U V N U N B D L R F B J R R T M B I E O I I ] I P U P W ] E B Q S M M U V Q N V J E J H K j C P N J E K B [ T F Q Q T Y I L L E O _ S E O J L D B B S J W V V M X P N : L A M H Q G H F O D R K T L [ [ R T A W D H H S R L W P Q S ^ Q X J K K Y L = N ] G S U S W M P V W P V R K Z E Y S L V [ P J E S H O N X N ` N N W O S K C P G N Y H E S T R [ Q ? M V > H U R L G U S S [ Q I ] N : S R S R N L L N L K L R X K \ \ O L Q _ W S @ H Q F U K P E Q Q H K S X J N _ P _ Q T J P C E I _ D V T X K R D R W R V S O V V T ] G B S L B K N U U O O Q > J F O V V R K K [ _ F N R H Z E S C M \ S T V M O Y R ] F T [ H ^ P C V N P O 3 O H Y D I M O O V L Z Y W \ I L a [ U U J D I M Q : K O S E M Y H O P X Q = O F P S > D A ? B N B \ H R G S R V [ D V L O U Q W J D K G T I T H Y U M M [ K L O T R M P I P Q M M < I N K T W F J Q N I H K K C W X O E Q O G L H \ D U X F D L L X L R E J T Y W Y X Q Q d F O T Y P R I Y V \ G M T N H D U X R H P P S U M D N S E Z X V X L J P > E O L ] Q O O R H [ C X U J P K E [ U K B C K J i M B W M Q S G R _ K L P Y U V Y V D = R S R Y C M S S Y R W A ` Z T L K X R L R \ X L T U M _ L O I D S Q H X G J ] O G R L J K A ] X N J G I V I ] E R C F S L F G F S Z G W E P M G A S N Z R G V M V F a ` [ M S Q Y K S P V H L G U Y > O J S Q N U M U E P = X Q E H T K I K D P Y N d g V T Q Q Q U M J W F J Q _ U U J I N \ O M H > ^ Q J W H Q @ S H G M Q J W J P M M L W G O G K ; ^ X f \ R S h c j ~ E V S W P F S K [ F K V L G N > N K I E T S P W X P S : K = V N P ` u x ~ ~ u l d U V I R V T K H B L U P I O Q P E X S Z W U W S K H K M B a R F C O O L M R X S R K L D W N Y Y O a ~ ~ ~ ~ ~ ~ y Y ^ _ \ Z P P D \ P ] U H N P S < c J N K [ G I O S L ] U a t ~ ~! ! ! !  ~ n a X E R Q \ V T C R V U J S W K P Y C J J T D O O Z N X O I V E L U G Y O S O S V ? Y G Q K O b j w ~! !~!~!x!G!  ~ [ g W Q X Y O ] T Z E X H J J E g L S L N Z H X > O P S p ~! !~" "G" " !3 ~ ~ h V J R ^ H ? J ? L [ M K W O K V W Y Q X I L @ G X A S Y Z P > G V V E G V K W J U E L O V [ ~ ~!]"@# #y#K"]!~!  ~ T [ E M U L Y L L ? U @ Q G K N U X Z J V J O O ^ M \ {! !~# #~% $ #Q" !0 ~ o b ^ U ` R I I X J T R Y L J F M F T L L T ^ _ M K U H M N Q V @ V O G S R L Z P N V I ] R e ~!7"j$+%d&:%~$I"~!} ~ } S L N O P O K N O D M K J R @ W M S R P U P M 8 a ^ ~!a# $~' '~'#%|#g" !  ~ T M N J E M O : A Y K L Q I N Y _ X Q ^ a e f l g b ^ U Z W J Z Q E Q K F H J K O [ M R c i! !~#l& '~)3(>&U#~" !  s X T H M O S G S Y K G = V R J T G V N A N I V T f ~! !~#~&~)t*~*3( % "k!/ ~ V U Q Q G B V I D X X D S U O S d X \ e z ~ ~ ~ ~ ~ k [ H I M ] I A R U N K K S K Q Y R _ ~! " $ ' )~+ **'~$~"n!  ~ V C M a K P D H J S B T K V M E S B Y V P J K Q T ~! " $='g*~,n+~) %m# !S ~ d T _ E R V G P H K V J Z O J T Y f k ~! !`!~!~!7!  ~ z [ M R ` C F L L S N C L I Q P Z W }! " $&&~)c*n* 'q$|"W!  ~ g J L 9 J @ Y W V O M L W T I B O Z D Z F T S P d u! " $ &~* +s+ ( %s"~!2 ~ ^ F T P U Q G I O N G G V I J J ^ U ~!5" "~#-#t"Z!~!  ~ g Y I J Y W P D N X H B L \ G Q b h! !~# %~'|(l( & #~!~!  y Z T M Y O O O I L J D \ F [ R ] \ M U N W R M Q \ ~ ~!~#!%0'V(~(@&!$ " !  ~ L I Y T F D K W H J ^ D ; K P R R ~! !~#)$R%a%9$["~!~ ~ x ] M W T H J R ? U _ [ G S Y _ M g ~! "-#f$~%~%$$ "_![ ~ n S > N Y O K X S M H N > a P V U \ J J J D Z H O b ^ ~! !~#($~% $~#~"8!Q ~ l i U M P H S E R L ] T [ J K M \ g ~!P"~$v&q( ( &F$E"0!( ~ _ N M a L T L \ \ G F Z N G [ [ j ~ ~!S" "~# "~" !o!  v f Q R R R W J O T X N N X ] P I U I P K Y \ [ I O B \ n ~! !~"m"~"~" !R ~ i b V N T L K F Y F S P @ J W T Y ` e ~!v# %2( * )t'!$~"Y!5 ~ h P U M E W X L ? I R M P T L V ] b ~ ~! !"!~!c! !  ~ ` F ` Q S N > F R F M E N B T W P J ] X L Y V K N J S I p p ~! !,!2! !  ~ z s U ] C ^ = P ` Y R G L L U U M \ g u ~!d# % '~)')/' $~"~!# ~ f I K C P O H S J N M N N N N O a T f j t ~ ~ ~ ~ j o Q T R I K J H K J R R Q W T R A F O Q W Y A _ U ; L M F [ T g ~ ~ ~ ~ ~ f N O ` @ O U X Y H N H W H G R K K O Q u ~! "K$ & ' '0%~#~" !  ~ \ @ W J R R S N J Q D P V X B M K J T O k j h f j ` M _ @ Y L I J X U R G C R R P W K O Q M R E F L S > [ J Y ^ \ V X V a _ X V _ T H V Y B L T E L [ O D R J N J K S a r! !x"q$ $p$~#~"f!~ ~ ~ V Y E T [ D K H S U I A R T P G R O T F L V c [ K O U W R N H N X ] R V G R R T H = K ` B V R L 9 H K S S C K S M L H T Z O Q Y I I V P V K S T U P J T J D M \ G M [ N j ~! !~" "b"[" !W!  ~ Z S U K N L S Q Q V Q P U G D T G K U N T D R X T K G F W Q I L V P J Y R T S G U M E J G P D C O C U P V M K M V E Q K ^ M P V U H G K \ K N J a P Q \ E < W O J M M I S U a ~! ! !#!%!  ~ ~ f J J M ] I M O M H U ` L S X : I N U C K P R M P S J G P E N P K L A A R R U Q H I U ] P O F S K L = ; E H P W L G S S Y A Y T [ ] J F Q T K N M V N W U O L R I R W H H C P [ m l } ~ ~ w v f ` l M L U G M [ M T I E Y V D B K G C K L B M L K P X N H L S L _ V R D P T R K @ \ W S E S T M M S H N U O T P T ] W G T I H R X G R R J N Q H Q P ^ K U W X R ^ P K Z M X K ] S Q _ \ p X R R T P T Y G O E \ X J H L J E ` P e V P Q Q N Q K G T M O Y H R L K S C O ; W L W I P X S L Y K P P N F O S A N E O K ^ \ [ X Q M O Q P T L J P F S J ] Z S T ? M R Z Z U J F P U C O V O I a O K P = A O T C S @ J T L V K J L W F N < W U Q K X \ T D M Q P [ V Q N Q E ] U Q W Q b S K R R P P Q I ` S ; T ? G P I G I T b K L D G M H > R B L M K [ K M C V K S S L P I P K U T S M L L K a W W S X E A R S J T M N M M W \ X P H W Q L F P Z L D D W A X W S L Z V U E B K Z M O > K H J T U X ` E E L H V B N G N T U T P J J O G ? D \ N > M E S F B K J L S J E M O = M M C Y F U X \ R O Q J H S Z C K V I M Z M V S M K D M L E T E N J M G Q R T = K K E J F L T F M O G H F Q X S U J M M U c \ P O S J O P ] L M R K L T \ O V I U : R F W N I a O W X L L M X R J N T H L U [ I K T R E ? O O G H F U T O R Y F > V ^ O R H Q J O R L J W T W C G M Q M L E F K X I L N N C B K C [ R P N Q U O ] P 9 N R Q O ` Q ] N T M X R D L W N X J R C Z H U T F A M X Z Q O N Y N R P H O H F N U R \ S N S N U ? Z U V R N V P U T B S W I O I O G Z P K L U [ N K R Q I T O K R T V G I J H P N P R D K X S ^ \ V W > O R P ] N L K S @ E G H ] J R L U E G C K N Z T U Z U O B S Q E [ Y Q [ ] E S E P O O < P W L E ^ ` Q J I T H B A N Q P T S O Q V N \ a N O W N M F M F O S C B S O O K G I R J P P G ^ Q O S P B W Q Q P P W ^ U W J K N H H Q L = J > @ G P N = N G Q B V Q O M V M M T H F S K M Q I Z Q K N P K R J [ X C J S G C Z U V D I O F U L O M J M P K K ^ U D J \ K N R Z Y @ @ F J U L C D M V Y Y I Q T P U U U M J G U V I Q R V H T b Z M G K R K G D F M ? H Q R U Z V B I H G V H I O M J E F G H O U \ E P P V A _ K K G R T P X V O E P L : I G B I Q E X \ V W I T ] O S K _ J D ] M G M D U B X N Q L I W O H W J c L U M b O I L O T U G E Z S T K T E V P U M M S P L K [ L W U B Y F N E W N ^ V M M T E I U M P W P O J G K ] M P [ V Y X M ] V T L J @ L _ M [ F K W T O V L J G T P Q S I V J D Y ] Q K H I D M I T E D ` I M K G F W U R N M H R U W I I ? P W L < @ J X O N C R W G E V Q G N V ? D D T L U ^ A S I I Q G @ F N ^ U O D N @ N O N X U P K J O \ S E V < S N R F Q V I 5 V E a L N M W O T E [ X T R [ O T K F J P Q D [ J W Q P V K O H ? = H _ X N U X [ X S G N Z Q Q R F I X V N [ E R N Q N O J J 8 O N W N Y R U Q N T V W H T L G : G K Q J I R N I K Q D Z G Q W M Q @ O L Y G G S ` Q O P M W b R M M D J W M T T Z O S K X R M O S N J [ @ U T E N Z P I T P E Q L @ H N B O X N U F C K P N L O \ A R K > D Q Z : P X L L [ W a ^ _ E V N K c O P J U I P M _ H Q Q H J J F M T R K H A \ H M R O E W K M P V R Q L T K L G K L S G V ] O N R P @ G O I R J W L Q A K \ H f ^ i ` f X F I M Z F L M C P W V R U Y ] Q O I D O T Q @ P L I X E V R Q Y O V R U I U P L X @ I I A Z N M O L K L R L R I X U S X \ A C ^ I R M R U U U O V W M P U L R S N T R R N P \ Y W ` m } ~ ~ ~ q ] ^ N R R W 9 P J T O O W Q V J U D D H L T X P L E R C \ M U O F W B S O J K V T M O H Q J S < D H N H M B I F M P K K X U e F M H O Y V U B c L W G I R @ D K L Q S G J T Q _ a ~ ~! ! !+!  ~ r m N T T S N M Y H D O Q D G R U M O E U G O F Q T E J P N O R L N U O D \ X I D N Y L a C N H F N = J N P Q R Z F T G N H L N X P W P E G Q N T M Y I P V > M K W E X O \ K T ~! !F!~" " !~!! ~ w b F O P T G W E F K < _ R H C N F M F W D F M J E P U T @ Q P I g A T V R Q T G \ Z ^ S S O U B @ W B J J A c K M G E W K M N O L K R R U W M J R R V U N L H V N T P _ R v ~!H"5# #X#{"~!~!  ~ _ N Q G I Z A F S S H D Q J L B C M L E H Q I G P P K W = Y H I R N V i h k f ` U K ^ N Q F O M = R G U V I V L T M G P M R M H J N ? S V M K G L O P Q Y U M S [ Z S F ` ~! !~# $ % $~#~"~!V ~ x [ _ K L I O S U I U I U G J Z C P U Q @ N N G \ Q O W P O H [ h y ~ ~ ~ ~ ~ ~ p Z J Z H J Y A T L H K H I R V F b Q O T S M E G [ U H Q N [ @ I V \ R C N @ Z P P P L d ~! " #E% & %Y$|"~!~!  j b N Q T P H S E N G W C G Y U O R N L E ` J R J Q E M M P T Y ~ ~! !K!y!W!/!  ~ u O Q R Q L B H I Q Q L N F O P P @ D ^ P T P [ G O Y E c E O U S M R R O I M D H [ [ ] ~! !~#!$~%~% $-"~!k ~ ~ g U F L Q O T R ? P M Q _ B U J I A N ` H U L I Q J R K R Z k ~! !~"o# "~"h!v!  ~ h S W H K \ E C P \ K E [ S C G H I c O L Q P R T Y S O P R O S ] N N M S \ W W L I V x! !a"w#~$ $ # "B!  ~ i \ P G B M Y W C C E Q H H K N E P P X M T Q [ A Q : M P V n |! " # $s% $y#~"~!h ~ ~ Q ` ] M A E K ] ; I W R W ? M R Y P X P U S S L e @ N L F \ I X ^ Y C T T T I J _ Q d ~! !~" "~"~" !` ~ ~ s X R N Q C B ] Z T S V K V L K Y P P Z ] R L O P @ E X Q ` v ~!E"q$-& 'c&~%t#O" !  ~ c Q T S E c K B U ` > ] V P G H L [ H L b X Y T X S X T Q I L N H M W K R \ R X [ X h j ~! !%!h!f! !  ~ [ X ^ Y M W W X S F K Y J U O Y R H U Q T N L S F J U T L T b q ~!E"~$~' (4(E& #~" !  ~ u M H R N Z W D K G L L ] T K T J S x { ~ ~ ~ ~ e Z V S T I P P V W T M ; Q K G @ K M _ r ~ ~ ~ ~ ~ ~ t d G Z T H W L R R F M Q H R Q G J T N E W I V T O V M J L N W g ~!o"~$~&~( '}& #~!~!5 ~ _ N V J N < C P N P M J W V ` Z Y p ~ ~! !!!+!  ~ l c X X R K K X O M I H Q F T K T R R _ d e ` t a k \ H T Q Z R H N T ? [ N _ S L R S Y M I V M T Y N Q G J U O H O ^ ~! " #~% & & $l# !~!  { U Q S V S N J Q T Z K O T V Q [ e ~! !~!~"_"4!v!  ~ m _ O S W I F R M S D T T N L E O Q W W T [ [ R T T M M L S U S N J J B N R D N C L 7 Q S Z Y E U S Y H e E F H [ S z ~!K"(# $ #i"~" !  ~ d S \ a M W H M ? P I L V V M O a ~! !~"w#~$ #~"~!~!  ~ m ^ c M R X \ N W O ] D W S Q = K G @ S T G E J L K B J N X Q A S \ H L U Y R K E [ I L P R U ` Y S U R K F X W X ] ~! !-!~" " !y!  ~ f l S X I L U ; Y Q J Q K K G L Z j ~!<"@#~%W%~%~$."~!c ~ g U ^ c K J X J U V F S \ E J X > K R H W T M M B L L N U O F A L P R N I P _ a M J ] J W U a U I d S H P B K X Z [ ` ~ ~! ! !  ~ ~ t X ` S J S P W b V G C T R T Z Q k ^ ~!g"{$~& '3&Q$~# !j!  c > M X U F P N M S E R J ^ T W G T O O X O Q [ R R T V J O N O M N S D Y J ] F I Y G P Q L R e T R ` S M F N J R M S ^ p z z w r v d U Y M \ Q K L L H [ E ; V Q P Q S ~ ~!D"~$D& &~&A$~# !~!  ~ J B O G U O S U W F M M N P J L W C V Q J R M P F O ] G O W [ E _ Q K W Q Q S ] N R L K P I O J ^ 9 F G L T G X W U L I O ^ c P [ \ N Z U F ? P P M ? P O Q E N H O h p ~! " #~$~%~% $ ";!. ~ o X O J L N L B M [ M S T M R C ; Z Q R F M B C ^ ] K a M N E N E ] H Y F T N S D N M W O M V O W ^ L T T L E P J Z Q D Z ^ R W Q L H Z P S [ S W U N S P U @ J E I U D ^ |! !~"q#+#x#K"~!~!  ~ S S H O X Y R \ E H C G D L P L P T N ] V U [ P J J B R P C C T N R R I P _ Q Q I P O T F J M ` Q M V ? V R S G Q O O Z P H X Y @ c F F B L N D M ] R ] V X T H E ] O X g s ~! !H" " " !~!  ~ v ^ L I F C U ] W E K _ G O U W E N F V R F U P V M Z O J H S N N I Z N K O O F L J S H A G S L K J R ] ? I J F ] P E H E I c R ? R W H Z X K C M O K M U O P B K [ a O N M g u ~ ~! ! !  ~ ~ v X R R H E Y U P S b V M N H N H N R N K ^ C S O L B M Z B F R E I P F M I X U S T H T K T Q Q O S M S A ] D P O N G C X N I T Q C T P H U R L M M P A D S F P H R = E W D F N e a u m ~ v { e P I P \ N X U I l F I X K L Z W J D Y ] G H G P H ` [ E T 8 D M V E U R Z R M S I F W P P N [ D P I L V O M X G N J A M G H R @ R R S Q T H F C @ S K Q O F U R R R H V W O M V b O T \ Y l X M X T R I T L O O ] E P W U ] J K P [ E Q T U B Y M O H Y I P L R S P K G R ] S V X R N F N X H E R R A ` ^ @ H B Q M S G F M Z B L S J M L R T W \ K U B [ X J J G L N e R G W N R P O S P H G Q a J S I F P K ^ E Q L [ : O U _ H W [ L E V [ U T M W W P X N D M Q J I N 6 T R T K P J O J X Y E T F O @ ; 8 E M O P Q O L V N K ^ Q X Z H Z R X V E M V U K S Q R S P V N X J U \ R M Y H Z V U F P V L K X E F C U V E L P J X N R R L O V [ P R X F T N ] W R F O S 5 Z R E R K P K Q Z U X I X J A E Z J b I I L D L A N S J R Q L R M F O d F L P H S I K S P U O F _ F ] F O O ; P Y ` R Y M S T T D P Q V Y T @ K V M L 8 H W V L M G 8 X E M P R L M H Q W C H U I [ 6 U O N ] Y N Q I G V G X I J S S O O J ^ L D [ I W U U Q > M R S X J M C F P Q L O ^ P W F Q M L Z E i G L R I R M I U M I V K R H M W Y O T P \ Q V B K B S Q R E H U ; N \ Z V N Q J K U X Q S J ^ B C > T M X E T R V @ M Q K U G K M O I N J T P U I G G I [ Q A K ] P @ H < A E ^ L W @ O J S W I K Y T B c H U S D H C U P U L M C U O Z Q T N L R B U U N N P O \ Q L O C P N S S N T I S X J X Z I H S T G U ] Y J Z L L K G [ F V O V B = N U Q H P G F K G F D K L G U C Q T L Z R L C d K Q H W S V M R U V K I M O V @ G J J Z F G c W K G Q F J G S Q ] : G S ? ] U \ ] I E [ V H ? [ F T L K J R [ X M Q J W H O K F I T L A O ^ R O H H R L E D K W M C Q S N O J Q S T N C S K Z L T Q N I H O P Z F ` U R M G > R O J L X P O R P U S A W N U X G M A L X V U A L U K T J P I M T F Q P [ J G J L J D I S K [ X J M [ R W Q W M K I V K V D S Y X W V [ I X D N P J P O a J W [ F P R K H R ^ K L Q L L S X L R N N S I H E S P > T S S V ] O Q S F C Z F E M K V 6 V I Q T Q E U G I O Y F T T K A O K E C Y U Y e K Y N E M U R R M Q E < P J K Q S T K I D Y S O S M N N a L c L c F O O B X \ S V P P J P R a I K W \ : [ S V P O X M L L C U L a T J O K R E O E H W Y V U