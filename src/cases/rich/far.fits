SIMPLE  =                    T                                                  BITPIX  =                   16                                                  NAXIS   =                    2                                                  NAXIS1  =                  192                                                  NAXIS2  =                  160                                                  EXPTIME =                   60                                                  DATE-OBS= '2027-01-06T21:02:10'                                                 END                                                                                                                                                                                                                                                                                                                                                                                                                                                                                                                                                                                                                                                                                                                                                                                                                                                                                                                                                                                                                                                                                                                                                                                                                                                                                                                                                                                                                                                                                                                                                                                                                                                                                                                                                                                                                                                                                                                                                                                                                                                                                                                                                                                                                                                                                                                                                                                                              = S U O ] ~ ~ ~ b [ U Q ~!~"~"u!u" # "~!$ o W P Q X M ` ` U D ] K J V G W Y K H Z H N S J P T W W P Y X M F P i 9 K N : _ 6 j K K H H Q ^ L H I M Y Q Q W C G < ? T T Q B Z O B h U O R V d V I H P H N ? A P Z ] n z f p ~!  ~ v O ] N C Q _ e F U P U E N Q Z L @ = Y W ~! !  ~ i g Y X O D L V o u r V Y J |! !S!# ~ f K L T K \ Y ; G F N _ o o P K > U Y H ` a L T O G G < O v ~ ~ | W C D > D Y Z {! !V!& ~ S M U ~!h"k"_!;!Q"4")!  h E D = ; G Q W W D e \ e H X J U R ^ [ ] a [ S I Z D U I Z Y 8 Q T B D U N F P Z Y U U P @ _ D Q N 8 Z n u h Z W N M L W < H S Z J V P P P \ D O X j ; N R G ? C E G k ~!-!j ~ z d t d Z \ L @ U Q A U > W Q E l Q Y : U N L 5 f z w o Z P O O O ` P P ? O b U A @ ~!n"a" !  h @ R Z f ~ n b U ` : [ = ` M T @ P U K I 6 K N E D Y E Q Q e ` U D S Y \ N > W ~!<!~!e ~ q Q H ] ~!"!  ~ ~! !  ~ \ E J Z L h x o W S P g L I Y T N K ` G P ] l W L \ Q P B V O _ F [ L _ Z G J T K \ I K ? S W S E U Y ~! !  ~ e S \ G Y G J Y [ ] Q e U Q F F L E N ` S L F J M G Q W ~!D# #?!~ ~ R I V \ T D S U K ` a [ ] @ K O P D T [ K M O X b J \ a J > b Y U P F L V B U P I ~!>" !~!  f N O ^ ~! !  ~ ` R I F E _ @ M R J F < K N J 8 Y E D P H O R T V I C K G W ^ T m! !@!  ~ Q J F S K y v D a S l Y P M O [ j ~! !  j T P P a S J U L [ L _ G P s B R T [ M J Z T W 3 \ R Z f G M W S J Q H ? P S _ [ I P ~!Z!~!  ~ _ N X O [ Q > : X R k p a u S @ P G \ v \ Z O G P d y ~!~#~$ "  ~ T 9 c b / W V X L I O M T G W V S V T S @ 6 S P B M M B G L ] F X J D L _ ^ R U L ] ~!  ~ ~ X U a ~! !~!~!  w M M X ? c Y X F Z W Q X S T I J W [ X S U [ @ T T M Q : b F ] [ ~ ~ ~ ^ M L ] E I J Z N Z K V > V Y T P j! !~!~!  c W P X I G U J c T W A c N t O Y T T T P \ J W \ M F I * V P I A U T Z M C X E F Y ~!'!~!* ~ Z N N Q G K K D ` r ~!  ~ [ J P h c }! !  ~ l V ~ ~ ~ ~! "D"_!W x V Q F I J W W [ ] V ? H ] K b Z H D = a S @ \ I 9 T N C A Q _ P C ^ U Q K N W F Y A O r e Q V ; Y n! !|!u!  Y H Z T U N A ` S a Z N I M > F Q L N = I ^ R I G P C U V K P M T R N b P Y A [ ^ V < L A I L S R ^ X L _ z! !_!U ~ g c W J Q J T T V U A L R Q A 7 O L B \ Y J E N S M P O J C D P V N O L G O I I L O s ~ ~ ~ z < ] W K q U M R W ~!U!~!  ~ ? W _ P ~!~" !O p z! !7!; ~ ~! !  o K J X J L [ W L J P N I T V M ] T M M [ b R U d L G H ^ 6 T F E ; b O F ; B G V T J N T P I ` P K N M q ~ ~ | Z M O O G P M K [ W V I H Q Q D H C m ~ \ a T Q V ? F D V J T D 5 n L N > G T H Q U U T W X V S T J Q W [ R ~ ~ ~ ~ ~ ~ ~ m M W E W H C J E M M Z I K G W L @ a H D H < W G [ K F Z S A [ T M 6 B K J Q N W R Y S W S S K L ? G K S ~! !~!  ~ c c ] c! !~" ![ ~ f ~!c!< ~ j f j V G D \ H E R B Q Q T G U T G B R R G Q F c Q X R V D S L c E N ` Q N \ L N K O W K N ; N [ S J d L V G U ` k V e H O G Z S @ D C K O [ L P P X ^ r! !F!  p N R _ [ K Q ? L G o s ~ ~ ~ _ V O T N ^ Z F O S F N > W ] \ F ^ [ ~ ~ ~!7" !P ~ J F R @ C X R A G H K \ P F m P T N X Y N T Q N J L @ ~ ~ d [ H G L G H > Y O ` F P _ b L J H P O B S l b ~ ~ ~! !  ~ l f ~! !8 ~ w i ~ ~ ~ ~ i N T G E @ F W c U : E U Q ] P M ? Q Z U J Z F R M U X T N C v e h Y R Q S \ V D \ M J A R Z Q [ X J D Q O \ C X ? K Q Y Q a F D Y G K Q O A H J C E ] ~!~"i"  ~ E U T R ? @ > G N ~! !~!~ ~ e N ` I ^ K W V Q M U E O M W > G K a ~!r!~"$"~" !  e g 8 < O G M Q H M [ K M W I T A > 3 [ T T A Q R P ~! !  ~ x X E N D H ] \ ^ a G V P E I J a O A K H Q V e ~!3"~# !~ ~ O J j w o W B c h m e 5 J L P X A S U W T ? J N i L ^ N Z S ; I H L F 3 I 8 D O j ~ ~ ~ h N Q ] N E ? Y _ A U e V N M F ` M R R S S U L < d R P 8 S K @ Z R ; B J D > L O T J ~!n"T!~ ~ ` G M ] R i M D a |!~"~"m!< w L I O P O ` [ F D O R Z _ M P _ K i! " "`" "A!~! !  ~ ~ X P X < e _ ] C F J [ [ Y Z = Y A . @ T h Z ^ ~!P!e!  ~ \ D J F V V ~!  ~ h < ; S ^ O E V @ J C K H > ~" $~% "~!  C \ W P \ 3 I _ ` J K F J _ S @ [ E Q X [ I M D [ ` > U U U N O h C N S Q P = R ~!4!~!  m V X R G T @ T N @ L a Y S J O Z O M J U R J L M R P N F C D = R ] Y e X U W c P > P ~ ~! !  ~ ? [ V D R S O W L e! "#!~!  e Y A V [ K > \ H T L ? < S N O S W t! !~!~!a! ! !B" " !/ ~ U = V W M K G > U E c W G T F [ T J Z ~ w r ~!;!4 ~ j K Q E P X }!1" !~!  i c P O Q E I ` F J O M Y p!~#~$ "  ~ d G Y H Q s ~ ~ ~ [ Z A E \ L E Q N P X H G ? _ L N K a U P D R M G 8 ^ R T S V ~!G!~!) ~ ] D ] K H T P O M C I N l r ~ V [ Q P R O P Z d G [ B G @ E U X R ~ ~!  ~ \ O P E X S f ~ o Y U C Z V O ; P L R N ~ ~!  u ` S T I 3 E c a h ~ _ j W W W C _ Z ] ~!  ~ ~ o ~!~# # !x ~ L F K W W V Q G S ^ R V G ^ H > V N ~!~!~!  ~ ~ ~ u \ k O N f N ~!~"~"`!  u T F F @ O G B D P \ R J t ~!t!~!  n Q R S G V ~!*!~!  ~ X = R O Q V 4 H D N I I N @ D [ M A F Y O M M F U Z J F V Y z! !  ~ \ ^ R W S f u n ~ T e a b ~! !/!  o K D b D _ ] K = = ? \ O Z w } ~! " "~!~ ~ M T T U ] g V ` f W H K H T Q G b S E \ j _ ^ P G 9 Z F 5 g ~! !  ~ \ R V O V = O X U _ c { M i!/"I";!  q I O Y K b H > @ U K A \ F R S I U m!G"~# !~ ~ h \ L M H W S G V ~!6" !~ ~ _ O T H O M Q O P V Z J U W P x ~ \ @ W K J U s ~!~" !~ ~ X e P R N F S n ~ ~ ~ t ^ @ E E W ^ N k M S G I _ F L W [ _ P p ~ ~ a L H _ U ~!D!w!  ~ X Q _! "L"f!u ~ K F J S Y D N ^ P W H V ~ ~!+! !Y# $ "i ~ ^ O V B P Z E H M P I Q a \ J I N D L N S O B C K P L B Q p! " ":!U | N X K O [ ? C B D Q T C x ~! !  ~ Y Z K P P L L N N O W H U R I R P R r! "~"~!~ ~ Y M \ Y _ b W Y N V ~ ~ ~ g N M N Z : Q Y 3 D R F X N X R ` U W Z G J _ Y e ~! !f!  ~ X O L X E I Y ~!`" !~!  w H G V Q E M T U V P L L O b ` S Y {! !  ~ Z J J l q!1"~#~"~!  m K V! "+"~!~ ~ X N Z I D _ ^ U K Q L M ~!?!~!>!("I"~"  ~ g > R P U W W ] U S O Q F V E c L T X ? G Q C Y V Y V S \ ^! "U"9!S p L ? K N \ Q P N Q X X l ~! !  ~ K W J G J K F N E R P B @ T V Z ` N P [ ~! !E!  Y d R P ` ~ ~!  r \ [ b g P S b W H U N P X Y B P O ] I O L J M R L g P N R [ W ~ ~ x j J L > @ I Q ~!J# $ #.!~ ~ \ V U V F E Q M C _ N J Y W @ Z ^! !~" !2 p M H Q t! #p$}#~"  ~ a X ~!+!a!  j _ c N d C Q ? T V E ` Q ~! !z!  ~! ! ! !  ~ j R d S M Z I M N [ S N B P J I V S R Z d _ x ~ ~ o S W G ~! !) ~ q Q F D P ] I T f P O C ~! !~!i ~ ` Y V J H E S S H H I F ^ K Y L ` Z [ ] ] u v S b Y M P ~ ~!~!~!  e R H T Z L W E I 6 N @ V J K Y ^ Z F n B L N O T Z M H T O Q W S D S D P W P K T ~!D#4$X#y!~ ~ \ < I Y U O n T H @ ` W H L H < ~! "`"~!g ~ L L Q X ~" #~$~# !$ t K f ~ ~ g Y ] V Z L L F A O G ^ [ \ z ~ ~ ~ k g ~! !~!  ~ B J N ^ S R J T Q O Z M K M B S M O [ g c! !y!~ ~ q U G e i j i ] K O ^ Y H G P > P _ V ~! !~!B ~ ~ ~ ~ c c S F 8 C @ O N P N W H E V C U G W I K ] R R O m! " " !- ~ X H Z D b X I Z G \ X F V R ] { ~ ~ ~ p g U R P N V ^ i M M L < W J R 7 N Y Q F k! " #(#(!~ ~ [ A V ^ Q M A L _ Q T U T ` l P h! !~!~!  q O ? = O f! "~#~"~!  v P O N K V g Q S P J = R T R N O P c J f d Y ] P i! !~!G ~ [ J n Y U W = I T H g Q X f I H M ` \ D |!V"~"W!G ~ R B ^ N Z A H P M = W ` b L T P A N S ~! ! !X" ")!i ~ Y 8 > T G T ] P P a O B X [ Q P @ P P H 8 g O H ] ~!0!i!  ^ L A I > X I S X I < H S 7 Q ~!~"Y"8!c!  ~ F Y U b ~ ~ ~ ~ R g T O N T T S R L ` R z!0" " !8 ~ K R G X N > H C Y C Y q ~!  ~ t I { ~ ~ { O X S c @ Z |!%" !z ~ ^ N B F J K P P > ] H Z J Q \ i t G [ ] Y N L ? e ~ ~!  ~ p E ~! !  ~ o K h ~ ~ k > \ P A P Q L W Y ~!B" " !  e R N M W N O V U O ` K ` U \ U P 2 J S b ~! "~% %L# !: t I P G = I \ N T X W V M Q I P Q N J O N O P M X c ~ ~ t N ^ X D O b c D J ; [ U S ; c! # % $~#!" !  l q ~ ~ ~!@!I ~ g P S Y \ O U Q J g R G i ~! !  ~ g X T Z N Q G Q J N ^ Z ~! !t!2 { S J ] W d \ R U P L M d x ~ ~ c Q Q Y Q B O S H P b O B B N ~! !  ~ ] O D L O G < \ ` u c X ~! "~# !~ ~ j ~!8!~!  ~ b T O E ] ^ E H \ ~! !  ~ [ L G Q R K C _ U b K \ K F V C \ M E N [ g!,#~'A'J$ !L z W ? \ E W N U X H ^ B M ? O > T P T X H H S ? U U ^ X o 6 X E E L W J H P C O a M G h! # % $~#~"f!  ~! !~!~!F!~!~!  W a ` E ] \ | ~ ~ e F P ] g h n V ` O T I R Y ; R V J N b ~! !~!2 ~ N L S Z F N H K L H O ; U N P ] a a H O K J U I K K E E I f ~!e!V ~ Y O Y R Z C f i W S J U {!p#~%x#)!M ~!A# #~"  ~ T _ ? H H I @ a \ T k n e N W I W O N R N W [ Q J S P I C O M L T H a! "~%<% # !  Y P 8 L B N T B U N X > a Y k I L Q S B W M a P O F ^ S D \ R N _ \ e M c E V U M c O Y ~!o"C"F!~!7 ~ ~!'"z"P![!3!T ~ a ] K J J ] ~! !3 ~ r F U o M P W L V I B O V T J V W V ` o! !  ~ l U Q ? M D T R J [ m O M T _ @ ^ J I O P G S V G d V B O N d ~!A!= ~ j ] A O O G X Q G M 7 K h!S#V%~$ !~ ~!;#{$4"c!  R C Y G F ? O I L O P b T L M T U O a s! !  ~ h T D L S X p \ J Q P Q v!3# # !~ ~ ^ ` S T Y T U N ] C M D L F A H Q [ X E Z L d M D U L B J @ < F H d X \ Q S W a C L A M P ~!  ~ ~ | a k! !~!~! ! !1!< ~ l ] J L s! !i!~ ~ l H D ^ [ H F T H A [ Q G N G D M @ Y J W ~ j N K E M _ J U U H H D S K F S [ J L D U D R W L M C M F T R W j ~ ~ w e Q K B V N U Q O A : D T ~" #8# !C ~! " "Q!` | L e Q S K ` S J Z S T Q H K M [ H K o! "("~!~ ~ Z P ? J u ~ ~ ~ W A P C! !~!~!- ~ ~ ~ Z C > > Q E F S M Z K Q X U ^ G _ B Y Z V P P [ O ? R > P T E T T V N e U G d T ` U H R K R W S X Q g ~ ~ ~! !~!~!  n V @ Q l ~! !  ~ w O O G X L R K N X F F P Q M X X Q W U O N Z X D A B = K S U K > T V U M W L _ \ [ g > L J ; Q P U X U Q R W j ^ O G R S O [ Y W C ? 9 V Q T d! !>!0 ~ k ~ ~ ~ ~ U ? W X F J D K R N B O > E O 5 M ? N \!7# $0"~!  d V Z \ ~!R!J!  z J Y i u! !\!~"<" !( ~ O C O I ^ T D M Z = Y M Q F N C S B V X I A F L M Y K [ Y J U Z V L ] d G R d L X R R H ? T 9 D U J d T | ~!F!N ~ j L R S X x ~ ~ Y H N R L T N S R P U I V K D N T Z M R O I Z N 9 O D R K T T P U Q 8 P P M ] N Q ~ ~ n T P [ d D 2 J R R U J U G N N @ H _ X ; E W C P V O \ F P N ~ | f I R Q _ W W \ [ A a L T J I B E J \ W A I ; X X Y! "f#&"  ~ } Q C q ~!m!~!  r P N J u! "$# $ #~"  ~ N O ^ Q X I V H G I T S C K U I N U Q E R G V Y U I J O L F E K H P G R J H : G H P U P [ X K Y > M K K g s ~ w q B ] A T Y Z W R I Q P V U J G L T ; P ? K T L ` S E V [ W \ T N G C S V R L R I T U n @ H B V g ~!x!}!  f ` V X Q H J X N @ b D [ Q X D S c F T R P N X P O Q < Q U O O O ? V @ E N D ] G G F O O ^ D ^ R I E M W J D _ H M o! !/!  k T Z P g ~! !  ~ ~ r X K u!0"~#~$ #~"  ~ J E N B a S ` H O \ U R Q H Q X V Y Q C S T J ^ F N [ N A L J F P S N P \ B ^ I Q Z R T N U X K S S A R ] \ X W 9 T D Q G E G M W Q D H M 7 L Y O L U I V R P Y U [ W T Y ; @ ^ W H d L N A Z V H D D ] S Z C Y ~!~#g$ "4 ~ X Y H D N M < F M Z F < Q [ P T E Q R V = C ^ E V c X l \ 9 : c T O R J U W 2 I ? O b D C S S S c H ^ N ] P H B Q Y ^ Z ` d L Q ^ [ \ ~ x ~! !  ~ c a! !~"6"$!~!  s K V P M = H P L L C = H J C 9 I D R T U ^ I Z I Y L M O 9 G B O I Z W > P M Y W P E [ J > X M = X I S R U I U K L Y R @ [ S Y J Q V R Y [ J H B H M a N K G P ` R U 5 T O R J I k ~!  ~ w V ? H ] Q K M M D J d ~" $-$g"P!  W P _ E [ ] O M ` H V T U I R M j 5 L Z R Q a O > Z C C J R S S i > ^ B Z E T Z I L ? H M \ C Q V E O 8 L V L I Q H Y Y Y P Z B _ O @ S |! !~!~ ~ c Z s ~ ~ ~ ~ u o H T S N R O P V R K I G % X Z S H d H d T Y N M T H X M R T J W L O T O N 9 O T M X K Z F K Z J F A H F I ? S R I f L F K R P G ? L J U D C W O [ x ~ ~ \ S K L N M G I C Q F i ~!~"~" !  ^ L U T Q U ^ O U e d x! "i"~!I ~ E [ S E Q O V P Z H B G S ? 6 T T M F I M T V V O T > G _ o ~ ~ r ? A P k Z c Q R D W ? D [ O ] Y Z \ W T F Q H J T 2 X K W O S U Z P L X ~!H!h ~ e P U P d g S I N I r i U P K V G U a E W W P G J W m ~ ~ u Q Q D L @ 1 P V R T Q Y W [ O E R R < G U T Q F S D = ` Q @ L J R K Q F P X Y Q Q W T n h n \ O Q U Z }! !]!  ~ X S ] D O Q O K U V o!!"~$1#!!  r X A D U ~ ~ ~ o J [ O n ~ ~ } b W A H S V K ` ? J Z I c H B S E K ] E ] Y K H ] X M J I ~!P" !~ ~ S M Y |! !  e H S V F O X ? U P S \ X S S I K a S N R S J H Q Y F q ? L n ~ ~ o b H S P R A Z M A Q R [ Y D F O J G U N V O ; Y K g ~!8!  ~ \ N E H X F ^ Q S G D V N I I I e D _ V M E G ] F X B N X X ` V C R > O M F B K X N w ~!"!  p ` ? K _ ~"0#Q"E!  i G [ b N I Q A U J g ~" # "Q ~ [ G R S ~!Z" !~ ~ ] T Q W ] g Z K ` M [ C O J D 9 Q S P a L N Z I ? E E X a V R W U g E S ~"r#~# !R ~ U {! " "  E U S P G _ T L V X T F M @ K P P S ` L _ R I K D U Z G A _ X c V M T D K d V M V ` L B N L S U ; F > H P Y U _ B Y _ |! !~!{!  b E > G W P [ G R E A U S r j N b Q \ Y Q N Q ] I ] c H F c J Z T = 6 I R X L Q S [ ~!T" !~ ~ _ N X l! "~$ # != j E Y G M F T U d I W o ~! !  ~ Q Y I \ ~"$#r"y!  h K X ; I A K O O 0 g B P R Z X Q Q [ H S M R Q Q J d J K U B M L C N d! "|$ #Q!H o A ~!*" "? ] K T K P 1 6 S ] > B Q p Q Z L R ] H j W b P V X N Y [ N K I : H U Q L Y M D P L P B L L O ; D b : Q P R L R Z a G Q W ~!0!  ~ l \ Q D Y R E K E _ C s ~! !  ~ V N M I = D Y L B K H C O Z V Q D K U Y Q R M V T ] ~!o" !X ~ L ` K S ~!~"Y!y ~ \ R O P G B [ Y ~ ~ ~ t b q a P H A @ N ~!~"~" !  p T H D ^ 5 O ^ C L O I L E ? H ` U K F V D W R V ^ U F R N L Q J T G R ~!%!~!| ~ [ E m ~!'!' V B M T ` _ G U S D R c M = p K ^ w l } f I a \ N H J N = b C Z N a Q X K N J \ G D R I g J I O _ Q H @ \ c P Z V 2 R i ~ ~ ~ p \ L F O S M @ J K R O i! " " !  | M < T ; J H Q Y S K V S ] M K \ M T P W S T F C P { ~!  ~ x M T V ` p ~ ~ ~ u E T F C M ? [ ~!I" !~ ~ m J L @ T M U Z k ~!3!  ~ ~ ~ w ` [ S G F S [ < D _ D U P S D L _ U H K E ] D E X f Z t ~ c \ _ N b } g v W U E I x ~ j V F ` [ J J a E ? N ; D K M R V ` ~! !  ~ M K K ? O L ] L Y P M h D O J Q > R I ` W B C X 4 R X P L I C P V [ b R d R   Q h V M T W U h K X P E = R _ |! " " !  ~ d I M O Z h S a f q Z Y N Q K a c T ] M [ O ? V E c Z ` ^ R J M G R D Q ` _ U [ N R Z H L M ~" #~"~!  f X P _ M ` K S e ^ q r ~!e!~!  ~ a R J _ W @ ` J S U R ; X K P @ Q V P J K Y [ A b ~! !;!  ~ K g H T O T K N C P U ` S P H R U T F M Q B ^ R Q J p ~ o q! !~!~!  r L Y F T T D M H H Z \ T V M G K ? B Q J V U N K G G U X J \ I a Y N V M A W J T \ Q G _ D M [ U ] Q V L _ W ~! !  ~ ~ ~ q [ X e b h ~!  ~ t X Y 8 U U P O N M Q H c A ? B Q V C W O C H V H 8 M D E P U W L T I Z ~" # "0!  W O [ ] Y J T f P M W m!+# #9"  ~ k A b [ W Q i ] [ \ S S O R K N E @ D [ D C L I x! " " !H y c F O U R O K D N D X k ~ R a Z d V > @ H O 1 X M ~! !y!, ~! !o!: ~ U T O U d ~ i T R S H c 3 S G H D T 7 G K ^ D E B e P Z b N J \ H M P _ K a X V G O T H C U K I N U H W W C K \ r ~ ~! !D!  g e K X ~!r!~!  | \ 8 O J _ K P R M B S Q Q D L b X H R M M f M G N N e A W B R N j f } ~! !;!  ~ P E V I U L U N T O V q!""p#+"  ~ b Q B Q K B S U D Q X \ I R Y ? U < O L H I j I |! !~" !/ ~ I v ~ | k ] R U C N \ ~!  K I @ J P L Y V D W C X ~" # " !  ~ ~ ~ k U Q O U ~!9!  ~ e Q Q A [ T M W I B U I \ Y H S ^ F H j ~!  ~ o L d 8 W : C Q P L X R ^ P F N R Y K P X I E A R D M! !~"r"  ~ f P O ~!}" !F ~ N N S c P U t O T R Q U E M V T L Y P C I ` J X L T K ] T b T I w ~!C!  ~ ~ t Z d I D B Z P L \ F l M _ ~!W!u!  d E H N A Q F F Y P X J Q T Q > K ; C W J S V @ K E ~! !  ~ q i! !~!~!  c U A P S g ~!V P _ C T L A ` N G P N Z ~" "~"  ~ i T m S G ^ W }!"" "  ~ t M U G B ] L G Q ^ N a B V W K L 7 D ~!~" !v ~ [ F [ X A B D F J C R R I O S V C O M [ Z M U Y K \ ~" "~"  ~ S G U }! !  ~ } C W U S R ] ~ ~ ~ ~ U V R O Q P S > R M S R Y W P L 3 K ` @ @ T ~!T" !~ ~ h V X V \ _ = Y K I Y V H H A f } ~ h \ V T Q M Y D ] C P R W R U _ W V _ O H O C F _ Q c ~!  ~ ~ b ~" #~#~!~ { U W U \ ] u!  l y V R ] P K O H M H @ ~! !x!  ~ U \ S B _ O T j! !~!~!  ^ < Y J X Z Y P P > Q J F E F T E \ r! "'# "  ~ U I J W I H H P O G E L > ^ J e T N U [ T J R F O K ~! !Z!  ~ l T Q X t ~ q V L B b L L ~!G" !~ ~ l E G T a Q L E R N L P P > W P P B c ` B W ~! !~!Z ~ ^ X S G P P P = I ; ^ c U ? > W R [ Z S I < N A K X P R V Y L N W Y C N X V S T A L S Y ~!6!~!E ~ [ ~" $~$ "  ~ @ P : H K C ~! !  ~ = _ H O I K J P P K ~ ~ { T V H M O G M S b ~ ~!  ~ V O ; X S M R M E Q : ] 8 @ Q _ D [ Z ~!]" !Q ~ d S W Q Z I N F D N ; H I D W G P L Q l S b A ] K M G c ~ ~ [ G = \ V Z W q ` X T Z N G ~" #W# !A f ` p ~ ~ ~ r C > I D T T R U O ] Y E 9 M L s ~!  ~ q S R ] O ? C X Y U _ D S U T ; U L [ > M < _ P Q N U E d R I ] _ R ^ C W S > P Y B V [ [ ~!S" !~ ~ j ~!M"T"<!& t d N O Z P d _" !~!  Z D N K V N Q N ? M ] ^ S ^ U S H A I W X R L j S O R ` Y \ N I @ J J F H M O Z N M > C Y t ~ ~ ~ d H B N g F C ] < G b K G P L B G T U J J E G F R D D K U U W T R L E I ^ ~!  ~ k V W X N ~!x"~" !  y R ~!?!~!, m Z A U E K O Y H J Q \ O L N O Z Z a p Q S S Q P b D V P M U f L @ U [ Q K F K V R @ ` D N A O P Y O c U W M O H Y J S K A S U O p! !]!  ~ H m ~ ~ ~ o R K J J O U R E!~!Z ~ b M I K L ^ N e S T O X [ M X A R X b M W P ` M \ I D S ` i k ~ l R E @ H T S X T M Q J F T V \ ^ V P X K O J ] Q P L D \ Y [ P R C F A Y Q P F M Q U < K N Y N D T I < V ~! !}!  ~ Q V N Z i ~!  ~ ~ R a ~" "l!~ ~ W S F Q T B 9 C H K F M G C S D T b @ [ L @ I M E a p d R n ~ ~ j Y b D O A S B M K N [ D N O J \ b R q [ Q M J P l Z ] H ` \ H ` ~ ~ ~ W M H c _ X W \ X S H 8 D J D ~ ~ { E L _ O M K G K L N M V D Q L T \ Y [ A L W J K N T O S S z! !~!0 ~ U a ^ G N N R L G 0 X D 5 U Q U W A S = K Y : Y K V ] H R I T J E P N r h R c Z Q k M O b E ` M G P G ~! !g!  ~ _ U N C X T o R K N g ~!H!~!  ~ W d W P H 1 T T Q I X ? L c T T E [ Y L E Z J Q t ~!  ~ p! " !~!  h W _ X G O I S M M T Q V R P T ~! !  | ^ A K M @ @ M U A C Q X Y Y L Q S E E N M R a 4 S L A J N = b o \ H X C X I @ Y Q @ : R V ` \ X U J X W Z M M ? > Y S R ^ ~! " # "o!  m Z N b S F G Z L J M ` @ Y R S A K Y S O P M K S X ? Q N R L R \ g ~!  ~ { ` F Z a L e U L X L Y U N t ~ ~ ~ n Y ? S Y U R X ? K W Y f ~ ~ ~ a K S O E N T < B C I D Z L O Z L O R ? _ : U P ] ~!~" !q! " #~#q!~ s Y @ Q E K 8 Q ] V F V U F L ~! !~!v ~ i W C : L ] G S [ N Y M U V [ Y M G K [ 5 ` R M O C ` Y \ c G T Y _ N V K Z _ K V a K O J V W W ^ R m b c = K H U I W ~! ! ! "C#I"G!  _ L R U Q J X ? Z N N S D Z [ P V [ d = W [ T N 9 S S R G J Y K ] ~!!" " !  f g L J Q T K f 9 O X M V S V ~ f T P N 5 P R K K K ] ^ _ > I l B Z ] P F P J S V J S \ k W a _ = / L X Q ` F W X o ~!~"E!~! " $ #I!~ ~ M [ @ E [ J W W H X S ? H P y! !~!~ ~ _ R k W M T \ X M 5 ` M V Y Q Q h C C X J H T P @ K N J K U ? A K I J U V N P O G J U O F R Q O f ~!  ~ X Q > N L M ~!m"~"~!~!W!~!U ~ : M K K P S A K D O [ Q Q G _ V V M I O P \ ] O G I M [ W U ] R C ~!S"P" !  \ ; S Q \ [ o } ` X I C U X K a S a U i ` 6 R D B Q d E H L R I R E N Y > Q W C Y K T r ~ ~ b Y Z ; D O Q Q S L H e ~! !E!  ~! " " !  u K G W 5 O = O D S g R f O Y ] ~! !  ~ \ Z W H Q G W W J D O W O Y R Y S R K Q V Z F G I D R F N Y V W P E J L ? ? D G O @ V Z Z I Q [ ~!G" !_ ~ W ^ N = f ~" #~#~!~!  ~ { h ; T T c a S K L M Y G I C U K Y Q Y U j K Q H F K S M H O e ] : D y ~!E!< ~ d \ Z I [ ~! !_!  ` A N R W U D K Z ` F P = M R R Q L P @ \ S R R O P I J L S S e H j ~!^!j ~ X > b A K O E \ D > @ ` \ ~ ~ f | ~ ~ g B C L Z S D Q A H N @ E M c B O _ f l \ V F D Q A ` U U A N X F H U I A N @ _ V < > < O H I D R S ^ I P M M R K M G \ U T U E J Q M E ^ ~!~"c!~ ~ G X N J C ~!g"s"~!A ~ ~ ~ ~ M \ R c H N H b ~ ~ ~ h U T A E M ? P H M G M Z _ D A I O Q E J ? d n ~ t a O ^ T \ j ~!~"J!z ~ e c Q M Z X I J ? W H I \ \ = ] G K S L R S P [ W a ^ K \ Y [ _ ~!["_"E!) w C Q O A N J ? N V N A T S W X U h d M Q > V T E ^ Q _ R G J C ` J J R O P E I E L [ M G M M L Y R I ^ F I Q ] ? L T Z V ` T J R H B Z F P = ` N K R 4 R h K a N Q K U S V ^ W ~!^!~!5 ~ ^ K M B U b ~! !  ~! !~" !' ~ l C H H P F ~! !~!= ~ [ S Y ^ G = Z M i S @ W E g I ^ Y T ^ [ K O S V I Q R _ O U R ~!~" !e ~ i C U J K N B T F O > C J M X O = d [ T Q Q M ` X U [ S g G Z J r! " " !  y b C 8 ] N L _ N O M W U G F N @ L M M A I K K T C U I A = V A K ] X T H A T O S S L F L V J S < M T Z C O \ E Z : ] U 8 K F V ] S U W V ` Y B V > ^ j v y \ L T L V X 8 I D W d ~ ~ ~ n Q c X H J P f _ ^ ~!u# #5!~ ~ ^ Z U T N e ~" # "$!  T a V Q @ N N T Q C K S L N < P A G U G _ P < 2 V S ~ t y e M ~! ! !  h Z P E Z X V @ P T E @ > ? Q F H 5 L \ S D N d T N 7 T H = O U F W ~! !  ~ S M J P ] G G S 9 P R E > I < P ? H D K i b H L G Y S C V L F V J F [ Y F Q L Z h g R P A U N g O K I [ \ T Z D O S R O G E P T X W J Q T X L M R B p ~!1!  { d N L W = K L W N U M L [ \ R _ W 4 D P B M p ~! "l"~!i ~ [ N R + X g ~" "~!~ ~ x g ^ O 9 ] J X M 7 N S G N S S ] J L S Z R T V V c ~! !  ~ i l W ` e N ^ ^ T E V M ; C @ b f D A @ P Y I F R [ Y b H L Q _ G F Q U O Q J q w ] J P P K J Y P O C N K X H K G b K T H G \ S G G f O T S = \ Z P S L > L @ G L i r ~ ~ l N O F g K I H S ` \ D M F G N P V I Y R N A S T H P T T V ] P ~![" !w ~ Y : K L H C M 8 B > V < G J D ? V _ c g o [ B U ~! !  ~ } [ O L O S Z z! ! !  ~ g ~ ~ f [ I B M K 9 C O L ^ W W T U ~ ~ L M T T C h!$"G">!8 t P \ B L K @ J [ P Q V F J O O W e V O O > G M K V \ T G D W E V I B K O U f F M _ X W ? T M U C S U Q D _ R a O L P P X O J E V N Q ] \ e X ; K Q X F I L Q F [ T ~!N!K ~ g K V V ^ Z < K Q ] J Q H E T R N K K G P P G U _ g O J S Y ^ ~!~"u"  ~ j E Q ` Q E F \ P ] J _ G P V P Y \ ~! !  ~ a ^ h _ k a \ O T C N R = f z w r o ~! !  ~ l @ X M = Z E \ _ C = Y l ~!^!  l g J > S k!&" "<!# } S F U O V V _ X U @ P Y V J T V > U Z L Z J W G J W P J U D K : O H ] A B S ` B G ^ C U L S I U U J R : ? O ? Z I @ P T R E 8 M G W C [ I @ U H A Q T F d L W G q ~!e!~!  c > ? Y I Q 8 D M K T < H A U 2 T O < > J K E ? E > ^ e R L Y! " "N!~ ~ ` X K D N E I D F G L N J B F Z h {!4" " !9 ~ [ S A I ] [ G J E I O O _ R s V ^! !Y!~ ~ b T J L 8 ] [ \ G F I [ ~!~"~" !  [ [ K U ` ~!.!  ~ ~ ` K ] _ H K M Q M I L W G Z J k! !  ~ m f V O E O L C O K U S B J K I G J C T Z 8 Z C [ L S A b I U H Q Z A H L N A C N < T [ X S M ] C R F a S _ E B C H Z Y R H ~! !  ~ Y C D Q [ I K Q V F c C M L : H P S G R G F ` G L [ R J R D o ~!*!7!  ~ a N T L R M ^ S a Z > I R W I \ ~!T# #~"~!R v q F X _ ` Z N M J \ U [ ~ ~ ~ _ ^ ~! !1 ~ c V Z D U I > B c Z > T ~!~"~" !  { ^ O @ X ] ~ ~ \ A P W P U E M Q B C A G ^ S W ~!~$z&~$S!~ ~ a P V 9 ] N R X 2 I J P 7 T L T ? U F 5 V G J E Y X [ M ^ @ j G N Q O E d O ^ Q L V Y R b k U O X N _ D Q C U R R O B O ` r a i V P K [ = P V F X Y V j K [ ` = ` b Z T T Q V P K M N P H M L v ~ ~ ~ O d N < > J I K g r c V @ [ S 8 Y ~" % $~"~!  ^ Z S Z Z R 4 Y a L E H ~! !~!  ~ _ v ~ ~ p Y V H F J D H X M @ B C r! ![!|!  ~ k i k p g g D Z ^ H M A V Q J a O U N ] A c Q ~$].D5~-~$f!  \ h B U N O > L G \ H P W P [ B J V ^ L U _ Y k S J [ S ; c Q K V d ] W T J U M M i z! !}!  ~ H P H Y I J M 2 M O Q O K A @ V N M P S ` Q B H U ] H U F E F ] ~! !/!  ~ Y N K A J I T G I R T O R \ Y X M K I > H V v! !~!  ~ ? P M U \ ~"a$~$p"# ~ \ _ Y R @ V ^ [ M J _ _ ~!w"%" !" z ; k e ^ 8 K S G C G U L P V E ` Z h ~! !~!  ~ ~! !+ ~ \ S N Q P H E E 8 N M P R U R R S h!1&K5u@~5~&~!' i [ I R ? J U S Y I U M \ Q M F V X J X R \ a W H H X M F Y V O U Y S H f R K K S ~" & (~%~"  ~ S F ^ N V F H P S T O P S _ S L T Y I J C \ X J A Q N b N U ~" %{(~%~"  ~ \ N L W A B X B S _ U 8 D W Y O H N Y F m! "~#c"b!  L [ N W ~ ~" # "~!7 ~ ` V S A M @ J J R L U e ~! "1"~!L ~ [ \ V O I [ Q L d \ W h K Z S S O ] q! !~!  ~!."~#(!~ ~ K T R H S N N K M Q Q S N e E \ M! $*.Q5z.\$5 ~ R [ N U K X P J L S P P 1 S c a C T R R E U I M G L T L N H I D Y @ I L @ S N [ [! %~3k= 3U%~!  o F T Z L Q I L S L E E N ^ F F @ B M N U Z R F N Q _ \ O J! %R2?;~3 %~!  X W G : Q E T B V Q C X P U U W X T T ? x! # $ "~!  ] E _ g ~!~" !~!S ~ j X L = F R N R H L ] W W Z ~!~" !\ ~ r Y V L @ P X Y W L M N P N Z < Q L X ~ ~ ~ ~!{#}$ "p!  m > ? I N P G Y J @ Q F @ R Q \ E e!u$~&~$~!} y O g G T W @ O C H l f g d O V Y Z Y F B J G @ F L L S _ M Y a ? K X J K W O \ O m!o) <rK~=4) !n L W S @ S Q K Q O N J E G I [ M R Q I _ A W X N I F T \ E h!U(P< Iq;~($!< U C b f Y N 4 W Y Q P D N J l n ~ t X V b ~!~"h!~ ~ c S T ~!~#0#%!~!  c R K d P M H c h [ T V 4 H V p ~!  ~ g D P [ X b W U W N _ @ O W M Z I H T ^ Z i Z k! "<"~!q ~ \ J J C C J [ = D H C 7 Q O T T V [ w! ! !  w [ H M ` P J J W J V p! !  ~ [ S W W [ S V D I ` N F K P W G d J b = W K G V T G C h! & 3J= 3~& !  V L @ N B M W Q U 7 6 Q O H P T W T > T A Q C ? J A a J ] X! %~2~;O2~%~!  c Y F I T I W Q P J T Y P O n! !m!  ~ K V p ~ ~ ~ V ^ G W ~!~#~#["  ~ V 8 [ T R T { ~!  ~ z f I X Q Q _ f k X O T < i Q P X N R E d v e U L A N ` P K U _ U m ~!  ~ z V O d R ` Y N F [ J Q H N e P L T M U Y m d U T M S G Z Q P L E ^ ~!_!d ~ e < M B B W ` 9 B = C P H ` G I H W \ U > = Z K E [ N N ~" & ) %~"  s T [ T P [ ^ V H W X [ [ B e O J [ V R N Q S P N P U X A T g ~" %N(G%~"  ~ X U Y O M E [ B e c C O Y ~! " " !\ ~ e H L F X V I O 9 h q! " !~!  n U U M \ U a! " "~!} ~ V T Q b W E : T Z W H J \ N ` V Y I _ ~! !  ~ d L I J L O C I L ` ^ X U > Q V V > Z S I Z E J P ? O @ X = L R N _ W H ] K ? Z C M P N Y W _ ~!B!j!  h ` S Z O G ^ K J Q @ L > B ` Q x ~ ~ I J G = G F P R D X }! !r!  ~ X N R O Q U T I N a [ I Q B I E V O W E U Z G 7 B B 8 K I ] R J ~! !M!  u O V D E Y Y O J Y ~ ~ } { ~ ~" # "~!~ ~ T @ L Q N O Q F V P Q g ~ ~ ~ l L R T ] u ~! "F# !~ ~ t J i F S I X ] A H W Z W U c I J P h! !~!r ~ f U S I O K : M E ^ K C I U D Z W O = G ? S X E S U Q F ` D Q 6 S H E E P M Q Q N V C X L Q N w ~ ~ ~ T G O H [ B _ B H S c M G J O m ~!)!  ~ W ] H 9 D @ N 8 [ S R g O E \ A [ < [ 9 B X P [ D Q _ W F Q P T S Y Y b ? T Z M T a L G F [ P F d R b C R F M L S ` c ~!~!~!'!,!~!~";#?"m!  } Q I J L Q N L W S I O ` L c P r Z U Q b! ! ! !~" !9 ~ E @ Y d < Q K E I G I T T W Q f R N p ~!~![ ~ d @ H < H \ B S N T [ O N > J U L [ X D X T \ @ f R B = L \ S V \ S Z M Z Q G B @ Q G A B @ T ] q ` Z ] N Z I S T V C > M ^ F Y > N ~! !~!l ~ Z X I e C E U N J K H G Y 6 5 L L F = @ M \ V b G u ~ n X / O [ G Q J H [ > K P p 6 A C ^ = J W a D W W 9 N J Z N S p!u# #i"~" "~" " "D!{ ~ c J I M [ 6 T F A N J @ X N S ~ ~ y [ Z ~!~!~!< ~ ~ ~ ^ U T P S M P c M R U N U Y S ` H S Q X ~ ~ ~ x Y E P B G K P T W K N S R \ _ T > M A N @ D Q L K V I 7 R G J e E T K 9 J [ [ H B L V [ > U S O X T S [ V I U ] U J Q I W Z f X Q [ ~! !I!P ~ R _ V F ] L L X ] R R W I R \ N ^ ; A M G K F i ~! !I!  t ] g j l G I ] O = C P L G ^ = K W Z L J O M ? R Q J [ : F y!D# #~"R"/"~!~! !  ~ u U f P V L L F 7 D C A V H Y ~!J!`!  x \ ~!~!~!  ~ O V V b U E S W W I K A K P N Y W O X I S C R ` ] T F V Z W U C M ? T N ^ D V ? Y J W M I M A Z E ; < U d P ; T O V K A O a R O U X R W X S P O Q O V S P B Q P T H [ ] J < _ O L H I L ^ ~ ~ ~ u V L C W P R O G I W d O F B G J A ] H a I Y Q u ~" # " !  ~! !  ~ L @ D E I I B = W X K D C M L A Z R C Q O O U D A l ~!~!~!7! ! !  ~ J l i k b I W C ^ G h U Q Q D M [!2"S"9!  ~ ] {! !  ~ [ D Z I Q W ] Z B S U Q ^ D D C W S Z P M ` 9 a O S Q J I M H S J W F : A B ] O B L b T ] E S ] S R B : f D F S X L ` \ ^ T ? J R S D H U [ T Z W H a F L L S G B K W L Q [ \ R Z a G R C I C h T I Q < \ K S \ S F D E P D @ L Q P > G J Z X U I d! "S#/"+! ! " " !d ~ M 9 ^ B ` Z M X Q B L S J M @ J \ Q R O R Q _ E P [ ~ ~ ~ v ~ n \ [ e ~! !  ~ ^ L R R L G l R X U s ~!~" !  r W W e j a D Y U R J N D Q K A Y U T J N P ^ E Q R J X U K M S J S L M [ ` : R M _ D F H G U K S Z F L k K [ F [ [ G R N W U E U Y ? U c D G ] ] ^ X S L ; S N M K U _ N M ] K L O @ ^ Z L X L L B P I = U L B W R ^ J U H L N I O T N F C e P E ? Q ] L M F Y ~!(!~!< ~!""~#J"  ~ Z N E O Z S G @ K c W T T ? ^ F K 8 H H B K C U d Q W Q Y F F V a D q!9"F"R!9 ~ f F N Q K M N N b b { ~!  ~ Z ] T W L Y T Q D O P M M > Z ] F P M T g Q [ P U W M G H [ N I V H D S H Z G S M F S M X K U P ] ^ J H S S P Q [ C F V \ E c U ] G S H X H X X R \ c L Q O F e D a H C S U M Q U Q F \ E P U S Y V O N N P J W @ H R P W X K Q f A O a f P @ K Q ; E F N X > P \ z ~ ~ w! " ".!y ~ ` S G Q C V Q N N X M N J M T E F P [ T Z ^ Y N ] V F c J M J X L U ~!~#~#x!~ ~ W K ^ Y V T G N F F P _ _ O 9 X S L P U J W U a 7 M M G \ Z Z M R ? Z R L \ T Q D K @ X K I J [ M P ^ Q T K Y \ ^ Q V O e _ @ Z K F E G G R T P = V A S F N P I O a C T T Z J ^ M F F T P M P U J S f V O L ] H d 5 B Z N F M K ` = D R P G K U R [ P L C K J N W G T S 8 M T W O O O U d 8 P S ] Z F x ~!  ~ b j ] K F i ` N [ Q P J Z Q ] X V w h I S V d Q H D ] E G Y E N P P V y!B"o"~!  ~ Z @ G ] ` ] A ] \ ; J R H 4 U Z C R L G > K E b f E L D E T X S Y P H M O X S @ K E M Z N L Q U I O 9 R G C S W V \ A K J = L b M S < V P E X D _ S X ^ E F W H I W D D m ~ ~ w O ` T F A b I R E P D M Q Y < 5 \ _ N \ G X Y Q L O Q V R N J Q S K S N S L R Y U G H L R ^ Y N = F O C Z N L M W T W f ` T i O _ ` [ @ R D O N W b J c ~ ~ ~ ~!  ~ ~ k ~ ~ n X _ Z 9 @ F H H P O F b ~! !  ~ j O V ] S I i N K J E I 7 I F H H W ; c U R [ X ^ W L C Z } ~ ~ ~ r G S K W I Y F X K [ P L S P L ; 5 @ K @ _ P [ [ U H P S V A J O S R U @ U G M \ F \ I D W N K L V E e ~!~"%!: ~ U ? V H J Q W 3 Q [ O a R J S O M F 8 ] a i [ I ^ V M Y M U P V L g d D L k T V T G E < L \ O ^ J R O Q B N B N ] > P T Q O Q ` N H U d : S V J Z \ ~!~" !z!]!~!8 ~! !~!R ~ F O ` \ R O T O _ X \ M [ n ` X K D d \ I S ^ L J U P ] X R N L W I N R ] Q J Q J Q C G t! !~"(!a ~ _ P O d = E S I A X I S F K J Z [ T R ` R M N L H E N \ V L F Y V _ Y D F Z S Q C O d = D @ U = N M ~!=# #x"! ~ ] H H Q Y ? D Q A I I ^ S V < Z D Q ^ ~ ~ ~ ~ l M Z K L @ D J V K X W O \ Q = c j X V M V I Z M N O G P N K L Q O Z N \ = _ J K Q X ; N Z Q [ I I i! "~#~"~!~!~!  ~!0"]"1!  q O N E G S V @ \ I K C H Q O < Z ` D B \ N < ^ Q ? H Z V b P J ^ 9 U @ ? e Y O H B K Y ~" $ $R"Q!  \ M X R [ g l P [ G Y U Z E T K Q H h B Q M H K \ K L L V N X O R M W _ G E S O X W N N d W O ; f P b! "U"~!~ ~ _ A @ M L Q W F X S U V : R E Q r D k ~!-!f!  d P T L Z P F E D R L L Z D L L M . O Y S I @ X D D N \ W C J O d D T 6 T [ V O M W M O Q G J O N b ~!*"~#_"e!C!  ~ ~! !~!~!  r H [ J X Y M V F C T I P @ I \ S W Q D U N H O J @ M Y Q L R C O O Z ] P F T _ D X T ^! "~% $~"H ~ V D Z f ~ ~ ~ ~ W J L M O S I S O Q Q [ G \ [ Q T N R F A J b ` Q K B [ Z 4 G F _ T f E N 7 C W I M b ~! !? ~ m [ f H ^ D S N O V Q E O o Z \ J N S M ~!`!f!  v g J U O Q G e : I Z X Y i T C O W M S ^ R I M e H Q I _ b S = 8 ] G M A O d Q S E J W < U L O U b ~!7!~" !  ~ o W ^ ~!  ~ ~ m Y S T < a K B K G V O C W Q O c Z E I V j I V } v Z ] d f G G b ~!  ~ r Q V Z f R I ~!~"~#~# !m ~ W \ Y l! !~!~ ~ ^ ^ k V I P Q C ] > C R J _ J P R I ] N Q @ O D > Z O I F _ ` K Q S M T 9 J K U A A O V ~ v e N @ G T X L K U F G Q ; F M T Z M B R d k! !  ~ k W R S S P K D H E T \ < D H _ H K D X D S 7 V H 8 G Y L Q O U G U O e N C B U P e g n e g F f ~ ~! !r!~!P ~ ^ c G J ` d ~ M M L Q T K L ] K O c P E D F C K ^ @ Q D V \ ^ ~!@!W ~ c J W ; W ~!2" !z ~ h V T C ] ~!^"}"~" !S ~ x K [ I j! !~!~!  o S K U V Q U R L P ; F 7 D R I K Q X S N @ T F ? U R E N I P F c I ] ] a N D K [ O U T I [ M B D E Q E U K a F E Z G I Z M G H ] a \ [ q j e W U s i b U e G X T X M E H O I S B G ] H _ Z S F G J j D Q Y K ^ Q R I T U 5 Z \ G u ~!  ~ z ~!3!~!v!b!o!  d V W U M G / g G f [ c Y n Y ~ ~ b ` S M I P S J Z S N E O T ~!~#g# !t ~ E B M I ~!b"f" !  ^ T M [ P ~!~# "~!B ~ d S P G H S ~! !  ~ T Z J T K C V M U S S T Q Z 9 J c ? I P C N J S V F Q I N O ] J Y P E [ Z W R M U _ U S ^ Q S F < X J X T J d D E a G \ N G Y S N ` V O 6 M ] Z ~ ~!  ~ v = H C f B C _ J W Q M O C [ \ Y G P E M P M R T L W M _ X L = = L L R o ~!l" !l ~! "~$ "~!Z!  ~ \ Q W E N E J L H W U 2 ^ c! !k!K ~ N Q K H g G S Q J T I R ` ~"y$_$g!~ ~ U R J [ ~! !n!* ~ O U [ P t ~! " !~ ~ a K H T S Z S g ~ z X H T E G ^ a W H @ U S W R L M G X P N 0 W H = _ P P I P [ I Z k c m S ^ K e h J ; Q N X G [ V F ] g J K @ A O K O Y Q U ? @ R L L N A A Q N J [! !~" !  ~ L R 2 Q g ] = @ F < A E J N A M T O R B U R H S B X S A M D T c R M T P ~!~"H!~! ! "~$1"~!B ~ ~ ~ T A R ] T L ` l C U F e ~!~"b" !  Q J e W K K > Q F U @ P T }!N# "~!\ } G L > Q f ~ ~ ~ \ > Z s ~! ! !  ~ ~ Y M Y R A K d N S X ? V N [ _ J f ~ ~ ~ e C J T R S ` M H Y ? O I K A @ O [ N F W O ` ~! !  ~ [ N Z H V U D [ N E Y U W P T V L F G S Q T N ? N U E b C L I P P < V \ ^! !s!~!3 v A T K [ ^ W Y V Y R N U W \ ? N ; @ J N V M @ c S P D E S W P @ C J Y ` ~! !\!  z ~!z" !v ~! !P!  ~ R G c a A T J S b V M ~!"" !~ ~ e ` Q U [ @ Z M J _ _ g ~ }! !0!  ~ e X W Y D Z Q _ a U _ ` ~!j"~"~!4 x L M X H B V H [ S a h L X j b q ~ ~!~" !/ x O a V [ K < @ S Q [ I W S W S P H G N O O ^ ~" " !9 ~ U P H M I H O Q P M K O H E V I T [ U Q > ^ ? = F B A M S N Z O J H [ D ~!  ~ ~ V U L S X L @ Q O [ Q N N H C F P D ] R c a G J K U L Z T N ` N E Q M c I Q ` ~ c _ c ~ ~ ~ ~!R" !q ~ ^ K Y M [ Q \ X \ I K M ~!  ~ k S Q B I B > Q R N V f ~!  ~ ~ i c l O S U R N Q V W E M U X ~" #9#5!~ w Q W R M ^ Y ] R O M V i T p! ! ! !("z"~!~ ~ ` B W Y P B b H > J ( W O U R P Q Z O h P o! " " !/ p M V E W M Y W C E Y \ R _ W ? T V N ; = O P [ D Y M R T W X O D F K O H _ s z \ N Q G Y R R O P H C J H L J L N I I Y K T L = 8 H P W G K N L G E O Y E I \ Y Y P U O Q k m ~! !X!  ~ _ \ Z U R W M M M W G T R ] Z H R Y K d F b J N a O ~! !~!9 ~ f P U E W W b ] q Y R S \ > R |!2"6" !  k Q ] P ? G P T O Y T G b m ~!V!~!'! !~" !S ~ b R O T S I [ [ b T d _ F Y _ e m \ k L U ~! !~!g ~ q R Z A S R J G < G W ` x ~ S a | m d P H < A N c Z H R U H J K N b U e s V [ D G R I I V O A D T 2 C S N A K N C W 9 N R S Y N S A ^ Q Y K L I G G W K ] R G D D \ G G [ M U c ~ ~ ~ h _ ; S G S U H P C < W L ^ X X E 7 c W i Q A @ G W Q ~! !~!V ~ { Y J J ` [ X ~ ~ ~ ~ W X _ Y Y ~ ~!  ~ J _ H N \ F = N H T A [ U N ~! !q!  ~! !  ~ h K D ; P B T j S L O K ? k 6 M j ~! !  ~ m!%" "~!~ ~ D I K J \ E Q L S R k! ! !  ~! ! !  ~ E K Y X @ Z L G R Q S S N W A x!  ~ ~ V D K L F F L Q M Q ? ] K N R O I 9 N O U P P F , f [ F V N b I Z S \ Y W D W G N W [ U C _ H X E F R M P Q S S P \ E Z Z M ^ U N N D H D M V B e ] d M b P I K g ~!  ~ u Q F N R I P s ~!\!l ~ ^ F R O K [ b a b K L A C ? Q E T I K J R U T d ~ ~ ~ f d Y _ M H Z ^ a M R ^ L ] Y C F E Y p ~!~"~" !  ~!~$ $?"X ~ V a R _ H V Q G c Q ~!~"]"9!r!|" !8 ~ T [ T N H S U H a Q X W < K d ~!O!]!  Q E Y M E F S T ^ P C Z _ O T N S D Y Z K T > O L W @ U N L C P P W U N E ? I [ E ] G ? C M A \ E L R R [ W P A N N ` J K 5 ~ ~ n > \ Q ? Q S J N I N [ S F V P U e d c Y G K O Q N V j! !~!~!  d H U G S D I f R Y N N Q W C F Y A _ D e C e V c d I U ^ N E R ~ ~ g N H T U I X N E C H U U ~!~#:"M!  ~!e#3#~!~ ~ M H W Q P f L Q I n ~" # #$" !~!~!G { Z B H N O L G R ^ O R W Q V q! !~!J ~ o ] I I S N E \ > R = R M \ G L U l N F S Y R [ I P M Q [ U B l U Q ] F b < b i N I \ E S ` I C L X D J _ ] Y O C M < H [ K" !t ~ b M 6 T G S Y T L E X P Y < P b Q N _ L S @ < N A R b ~!  ~ ~ b = T P W E O G _ S d \ I a G B 6 O Q R F J Y E U e Y [ Z N n ~! !  ~ a \ Q A < K [ U T V = R v!!" !w ~ i ~!5!Q!  d _ P K T L N W d X W ~!+" "2!~!&!  ~ q a O C = D U P C S K f V L I Z ~ ~!  ~ S J A V V S T P S T G \ _ Z A U Q O L Y L E I f ~ _ [ 7 J > I _ W Y I c K Q E L ? N N D O ` K S U H K H g P N Y c V [ 2 D @# " !  ~ ~ e A L K L W L d b I ] ^ ~ ~ r k P B I P Q V G K W b ` { k Z T S G T Z c ~! !  ~ M F G G [ J I F Z P L J P S P A R W Z ~! " !~!  d N m M i ~ ~ v U R V ` R ~ ~ ~ ] R W i i l ` Y H N L d N G K ^ O d ~! !  ~ ~ y Z C Q ? R M P F G V G M \ A I W S k o ~ W S N X Q O L T N Y O [ [ Z U S F U B C [ T ` }! ! !  ~ V K W K [ V F G J ] [ M O J I [ I H < T Y K P V [ R \ K F X P F P c @" !f!'!<!  ~ J N J M S Q T H S ~! " " !* t O R T c C L [ [ N M B I R W W X D I T ~! !~!l ~ ` I G N D A T X Y S J O U ? M N v ~ ~ ~! " !~!  p F 8 Z ~! !~!  v M C N P K R _ U K \ H V U J @ D A G L P C T W M F j d c ~ ~ n e Y C R U W B Q W O X F [ 4 D I Q ^ a f O X \ k ~ ~ f N [ O U S [ K H F T W G ^ H S ] ~" # " !  o \ G I ` Z V W O M b _ O G K < J B [ ] F \ C Y P B U ` M B ; S J 9 Y! ! !(!~!~ ~ b V M C \ O N R Q ~" $&$H"I ~ g S J M ] R 9 T \ [ Q ` \ ] D X M F Z [! !~!a ~ b S I D V M P P T W E S \ W ^ b ~!e!~!E! ! !  ~ ` K [ T! " "~"  ~ J X J I H Z G L B Y T 9 W r Y @ H N M F H N M E ? S V ~! !)!  u R W G N E H ] H N X H a S \ ` \ }!  ~ ~ [ p! !~!~ ~ q S P U J J I c > R C H [ I U S! "-# "K!  l W X V V R k b Z Q E X = : F C P ] L P Y = J U ^ b S G _ K R D H O F d v! !c!` ~ ~ Q V _ L L E T P ~" $ % "[!  I P > M T Y S Q D S [ N ; I O P F W \ R ~!  ~ w [ O P M [ E Q O B B @ i [ I V b! "W#_" !  ~ m o < J Q Y ~!~"N!~ ~ U \ N M J N / F D C Q A [ ^ [ I Q Y N G < Q X H O = d ~!~" !g ~ C \ Q B R L J b I W K K L N [ l! !~!~!  s ~!w# "~!q ~ X \ H P 4 ? V I [ Q O D H ] Z ~!$!~!/ ~ R J b K ~ ~!  ~ ~ _ < [ P X S Q i X V : b U c a T Q ` R L G L U N _ S X U ~ ~! !M!  ~ I Y Y S s C f l! "-"~!) ~ D I L J S C O @ V R \ F ] N Z P N L T Z L _ n V W H F M G R ] f M K N H R ] T Q! "C##"8!  ^ L _ Y J X I i! !$!  ~ b J M P N F Q R Q a G P L V E Z j M F O J N \ T S S ] ~!>!~!  | U Y g ? K i F M R B B W G X L ~! " "1!U ~ ~!r"~"~!H ~ R T I G W V V M L T L S R V F f ~ ~ ~ Z S P ~ ~! !~" !k ~ b E D I S ~ ~!  r T L X X f C S L Z J M N J M I L \ r L Y ~!c"<!~ ~ U J W T V 8 P Y y ~ ~ z ` H T C K B g Y U P > U A U \ D P Z \ Z R [ C Y ` T F b N ] I T [ S Z F ` G G Q ` }! !m!  ~ P V I 9 J C M V h n b X M N M \ U O L T W ? > I X E M O X 7 ; S F [ Y O M X S i ~!  ~ H I T L I J \ D W J E g W O D R l ~!D!C ~ l o ~!e!r!  W L L W I 3 G b K L > H O Y G U J V U F O ^ v! !x!x"B"~!~ ~ T R I L j ~!g!_!  l L B T j H I \ O \ H H Q A N \ e ~ U Q t!'" !~ ~ k Z R N G J O G P J O i P L [ C C T L L N X S h W W K K Q J U Z Z H _ A d ] Q [ M D E S L Q H ] I _ A Q r a p x ~ W S Z > > H N A W D W P N O E E P [ _ B T I O H Q G P U _ L C T R K V ] P b L L [ g q S Q D Y Q [ F C H \ G E ^ a P ^ S K d ~ ~ X W D ~! !I!  g U V Q S e _ g J ^ J K P K T C I R [ E K I ~!a" !~!~!~!+ v K U O F e ~!u!}!  O A V S W l R _ Q Y A Q a S Q W R ~ R Q g ~! !#!  ~ h Q P a U F @ 8 Y c N R V P L Z U F L R W a K ^ O a W T W Y e ` X I Z X Z D 7 R R V N ? D e 8 K = T T T I R E O N G Z N V [ P _ H Z h I P J a Z O N P [ V N Z S h f 8 L Q J R Z Y R E W P j g ~ ~ ~ P O U > N U > ; E R Y T 6 M U N N U R > Y ] [ 6 N ~!~" !\ ~ X ^ O Z J H N S K L P V O @ B L T G H Z P ~! !3! !  ~ ~ c O N R [ L ~!  ~ ~ \ _ Z U A R V L I U G W C g O M W ^ ^ P A w! "2"~!~ ~ i R c H E S E S Q ] ` H U P J k G e b @ U ` @ H S @ N N W K O M O Q R E H S F S Y F Q L V ^ S \ I B M B R L F V R Q [ < O S K p U L B a Z W _ B J 7 K K ] ~! !~!3 ~ c V V I S ` W = W W O ~!(!j!  v E O R S U G I Q T Y ? e S R X c O 7 F B L X : Q ~!X" !] ~ d Q C U f E O W H b > D S b H O L A H A C R ~ z r k O J ] [ S W J P P k g S H P Q I d H a Y Z E K N N L G T W O K W ? |!i#~% # !  x ` I Y C O \ @ G \ T \ [ g } ~ ~ R E g J E P U T O D D J G R Z L Y P R c a I U J E R V @ I L K ? X ? 9 ] X Y T ^ K H ; E F R W M P N [ L O X Q J F H P ~";&~)~&~"  ~ T V X S Q U M B J k ~!P!}!  ~ M p D D T W S M U Z P R X Z e b Z t h P R U N N m! ! !  m @ a X U X K K O V ` P _ C > J N Z \ B O O W L N X H N W O W Q J J G \ S \ V G N @ P J K K M N S I F M ` Q ~!  P I U J c!?# $ "~!  d Q ] C G M @ Z W Q R T i ~!J!m ~ \ Q K X T d B Y I B 9 [ \ R N U H N L R R K @ H G P C N Q S C F C T O C R N R A O d X @ U R S M L = S J X M L @ K \ V!)&~6 A[6f&j!  E \ M E ? T U N E < ~! !  ~ _ S R L H ? \ T R = D U a u ~ ~ ~ ~ ~ s G W Y H W G ^ n g N P N A P X c U P S X Q J l J T J T @ = H H D [ V V S Q C A W L O M U M ^ N V F B D > T N N O > E S V S Q z" %~ R \ T N _ ~!|!~!J ~ K F Y V J O K M R Q g M y!/"J">!" ~ ` X U J V S H ] Z M ^ _ I [ C O Q M S M ? A Z R R N g Q Y L A Y c S K G Q U P B O Q F N > J H \ H Y \ R I J B G B a!~*"A~QJA * !~ [ ] V ? W W N X N \ S q e f U P S N [ C O P S P V F |! !~!~!~!~!  ~ Q Y i B K M J S U I Y D O ? < R [ \ R \ a K V S R N W U H P U H @ M P < A S S P N F O X H Y f G X X R U R H F C _ H P I R [! %~1~ T T U ~ ~ ~ ~ | a m E F S P [ C = Z O O F S }! !~!w!  n W V \ D J [ U N K F C U M Y Y P G J I J 7 L S P I < R W Q I H ] a I K d @ O B Z L R T B M ] M S K M L I J ] T > G f! &e6 A 7 ' !3 L Q J S C U M L \ N J [ F N E 7 L ` @ R U F K ? G U ~!}"~"Y"Z" !O ~ U L E < M F Q A _ M b K J \ ] O N R X _ M O S E S N N B ^ D [ S ] R Y P X T I T U ] E D Q M B Q G S F \ H K W T K I Q E T b!_( ;^ N P l! !D!' ~ \ Y U H K X _ S [ U L ^ V E X L ~ ~ ~ ~ [ S I R F j R [ ] m [ E C F L M ^ F E P D E Z J Q \ R O E D W P J b V L > E R ` I C K / Y V F S S V P N W F M J Q P X ~">&~* ' "  ~ S C L N P [ W T L E J U O K L ] W J E D S a J [ Z g y!G"/"q!~!r ~ v X P L ^ P S N X M < B a F M G F E S K ] \ ^ F [ R N G G H Z N N C P F < U F O @ T < F F M M Z V S V F Q C F b N P P C [ T `! %d1~ Z f ~!~"4"  ~ \ M V K ` J O M ` g \ ^ G L S [ ^ K b Z H K Y X F K l ~ ~ ~ Z [ ^ : M Q U < L _ T _ J B M H ` O V b S G M X [ U N H Y b R O U J K C D N P B K R Z V U P R L U L ~! !~!  ~ F R < T ] W A Z V F E Z U Q R @ N I X G = B W K P W R ~! " "~!~ ~ q d \ P P \ H _ Q Q N P a < J H @ K Q N X Z L A M W F O \ _ Z K O E P X S I H U I O Q N D Y G d ` G W S ] Z K J @ Z N U U ] H Y ~" %~ P V ~!]" !| ~ f G P T @ Q @ D Y T K = M \ K ` M W M O N G M Q K n ~!~!~!  r F X Q ] A T F 3 M I Q ` U G K \ S n M b O L 3 L G Q M N Y L X I ; Q J c E S P U c f L A V Q A < R Y Y h Y a a L ; M W W ] N K R P @ < K L U S : D I Z N M [ @ \ F s!A# #~"S!  e M O D V L B ] H T C D P M F H D 6 D O j X A U S O Z E 6 A W D I M S Y O U F X Y N L M J k y ~ ~ Y T I L 5 < : F B R P Z R W T [ ~!  Q R ~! ! !  h ^ Z Z G U L G I Z R M S K O G a N U D V = ] K G S J! !~" !  ~ U V L K Q T Z J N Q Q L N X F _ I X : R ? K N J V J J J D ^ f > : C R > L Q W S R E U H E X X Z F O O T g E F X B ? D J H ? > N Y ? X X O Q F I Q \ J K L A B S P ~!%"~#~", ~ [ A = M D D b H O ; W S V _ = L H O O [ \ I L p Y L J F L P I \ T K I S > A _ 8 O Q T a L Z ~!0!  ~ ` \ S L V d @ N N J D D X C @ [ Q M ~!.!~!  ~ a P R G E O P C A ; d [ R J R N L ? X Z y e ` ^ L K h ~! !& ~ h L d E I [ N Q > H 4 V M R C ? X [ b ? K O K Z Y F V L ^ U T X O X J N Z K M > _ X [ L Z O O B @ J I I G ? D > N S N B H M G G B P g j ] A Z U ] M F L _ Z L Y J S [ ~!8!~!  ~ T H S [ P L S ` S N O M P P Q K C T R I Q D P C M 7 M Y R J U F V B U Y C J : W N G X \ W q! !~!~!  \ f \ O Y W B U Y N Y [ M H K V ] b! !~".!h ~ \ A W N R Q @ I _ 4 b L A N M W P a ~! !f!  ~ R ? \ ^ i ~ ~ m W U _ Q R R E Z { q ~ M V G L D R C J J 8 V Q X g K W A Y Q J = P ; D M : T 4 2 S X D a \ S O U N O : \ V A [ L : Q O a K ^ F D K S O b Q ] P X U \ E W J K C U R ` F d ~ ~ w ` E = W n E M I E P K L P H T H U D a ^ K O _ X T E V K \ a ~!  ~ x T P R I G T L B P [ M Q T! ! !" ~ L T A W ? K X O U X M H b S N U [ ` ~!~" !7 | c 8 R F L F T L I V c B I = U R d ~!~#N$ "~!& g C I O E G Y M U K A R C [ A ~! !Y!  j S B W A X @ F D U D M ^ U r ~ ~ d L H K m g ^ R Q T R Q D O S ; J i M ] P R Y N H X C H R S M G O N N R Y = L T I ^ E Q J Q O Z F P P D W O H ^ ^ Z U P O R O L S P \ X < L \ F J 2 V [ D L S R ] Z J = J Z P L ~!-"J" !  h x w k \ [ [ T S O [ T X u ~ z f K U ^ E O R ` T N B W \ L L ` Q _ S j ~!  ~ ] Y W Q ` H Z M [ P B _ V T ? B ` O ~"L% &+$Q!~ x b _ S Y P G ^ X M T Q N : Y! "0# "  ~ \ ` T H ? P Q V R i O O ~!:" " !  x G s ~!  ~ } T ^ T @ H S H G M _ \ X G G G > I Q U H Y L T Q @ p ` Z K S T P R Q K N a P N D S L R ; V T V ` E J ? Y Q R W b J P ` B Q Q \ Q U D N Q Q < I J W O [ Y L W ` K ~"P#~#~!~ ~! !  ~ k Y T D A O W N K R U D H ] L N T S I U B L V D X d T C P Q M U L d @ Q H L S a R N G ? V F R O J I U M [ y!~#~$~# !S t M H P I A L C R L Z _ W N m! "w#L"  ~ M A ^ D J V S E A Q R U ~!~#~#~"  ~ R ~! !~!W ~ ^ M H [ Y U K U F C L Z T H O @ V K M H S N = f c R E H O Q R e K S [ @ Y < N V L F D R L M P R \ I f h \ P P V 7 T Z R M X ] N a T F P J U H V ` J O R S H ; d! "~$ #[!u ~!a!~!  l S U e N Q Q N G O J R Z I a P [ 6 C d B ` X O R Q R Z O U T S S F G ] P F C N A K J G X F H F V O O U _ v! !l!~!' ~ d B G A G G A C R U g H _ 7 M ~!f" !  ~ Y < T \ H 7 J I P H K h ~" #~#~!~ ~ W {! !~!  ~ h G H D K X N L O M J K G f A A B @ X T M W > G Y S L G [ O V X N K G B [ < T = V _ E V G W G X c G a U > E N ^ E H M O ` W ~!W!~!E ~ J R S Z P > F _ I X H Y ~!~"~# "  ~ ~!e!~!  r A : O Q E [ d B N L Q S O I I P N P O K K F E U Y [ a O ; Q g T W M W ; U b [ J X H S C b A M W J F a ~ ~ ~ ~ ~ y _ N R Z P d N X m ~ ~ ~ ^ B N ` p ~ ~ ~ ` J H [ P B V T Q L ^ D [ k! !~!~!  c X m ~!  ~ f U R ] ] L J F L [ A V ; a S K : H j Z 5 \ X Z X E Y a ` ~ ~ ~ j R K = S P j o Z S K G : S L d L L W W K \ U ` P k O N P [ ~"~( ,`'~"~ ~ L I ^ \ F D K R K _ V ~!~#?"~!| ~ u ~!  ~ \ P I G X M N N S L I H A U P W R _ S ; O U H K _ ^ V > U Q L [ P ` O X X V < Q P H W Y B S ? J M N Q ~! !~!% ~ a P 3 e = Q ; J M c! !^!k!  c B Z F h H H Z M P R T O M O U A T \ P ? \ q ~ ~ r a Z g y n Y [ [ T P Y R H M [ Q 7 O V M c O R P ] P M _ Z S _ L Y \ ~!~"b" !  ] P M a m ~ ~ V N Y P S T P S M J V V C Z H T \ b P P V b!U( ;WH ;9(.!r [ R X \ P J \ S = \ V ~!I"?" !  d P c ~ T I O ] V X J M G P Z M R I X D @ N K G S P P O F [ J F O V Z : O J S ? \ T Y S U E < B Q = T M R W S _ ~!C!~!~ ~ T V X U B L S M ^ ]! !l!L!  l M ^ X N ^ H P H D P H _ I T ? 5 @ ; \ W 9 X ] V n ~ ~ ~ h P X H L K G L \ Q K K V I [ M K A h [ R G ? S H O a M ] U x! # $~$ !z z ^ W p! !Y!  t J K U W H Z H H D P W H J R \ U N Z I D Y" ,BH ] Is, "  h g U Y 7 M G R T > @ j ~! !  ~ d K J U O Z : W W Z U E J H P L G T H I E W D W _ J ? P ^ Z Y X K N F T A R S U ] n ~ ~ t P E Z N W ] I P h T X n ~!/!  m @ E G R W I W 6 K o ~ ~!  ~ R Y M E N R L V N M O D U [ M X U 7 a N < Q X H ] ~!}" !V ~ [ O M L X K G X Q K S T J K Q H P W V G Z S O R C V H T V S! "~$ #~!Q } ? i ~!<" !~ ~ R U L B H K S _ G _ B A O H C M N C S L \!Z(/; H_; ( !i Y T ` N K \ b P [ R P \ c H c H M U Q ] N d G B O X Q U e Z T Z N N d E K T y ~ f N ` < Z I J D D Q \ b H e I U O ~!$!2 ~ y L N b P Y ] H R V J Y i | g G Q < E F T K R O ^ a a f v f K J H Q I b O J H P S K V X Y N H R Z M Q a M T d! "~# !~ ~ U R P N \ G N W ? R D J L T N P L A L D H M P I I M J Y ] K ~!=" !~!  ` L I z! !~!. ~ b ^ Y Y L T G U K I Z C Y : ; S X M a A U ~"~( ,Z( "~ ~ ` ^ D T X F F X I O c Q 4 V G S R Z a i \ [ P P C P _ \ ~ ~!  ~ i ? Z F l ~! !. ~ a K S [ D H K @ E T N Y K J T c! !~" !  z _ E S W D R : N e V N J \ R O Q F @ D P O Q \ C C [ Y N S I X Y F [ H _ A I = Z N = N L T K = Y ^ W > B C g ~!~"1!y u O U O r D I Z Z M K G M P U X a > G X L > e J R F S r w ~ a a ~ ~ ~ p Q \ O W ~ ~ ~ \ Z K A U @ C X F M Q J V Q P 1 L > Y A L Y O ~!S!~!R ~ T W E H S O J M O 6 ? J F ` F B N S ; L V U E A J R W M o! " " !  Y O L R ~!n"{"~!M ~ X V P Y F T c ` X V U V O M X ~!M!p!  U C A F A ^ L h A A S Y T 6 Q W O Q ? O M I M ] I @ B @ S S > F \ C H W O N R G A D ? d E T O A [ I T L H b L l ~!  ~ k W R K U ? T M _ M V ? T N S H W [ A F b Y Q Q i V y ~!=!~!  ~ Z x ~ ~ n N X C b [ T [ G E R > I ^ ^ d U L ] S O @ Q E @ T P A G M J ` x b b c < P T i ] G U R \ N O N ^ K ^ D D D R R O R X Q W \ \ ~!?"~"t!` ~ ` G Q ~!~#S#&!x ~ \ P S I @ S ^ H J K I N K Q D ~ ~ ~ t [ T G Y F O H L K L W L G Z R j R D K B V \ C ` N W M W \ L Q G S E K T ? I U S W J U C W C X N D Q M J P _ ] l ~ ~ ~ S ` O R : N I Y m ? N I L P X ? H R G d F g P h ~ ~ ~! "~#T"  ~ }! !~!\ ~ E J V B I L O L P M N L ^ G O ] T O D ` U R G M O _ K I T W G Y M X P R I Q I S ] L L T W [ Q < E I S J ` J M [ \ N ^ I S W q! "~#L"$ ~ ^ P Y }!3" !~!  s R ] d g R N H [ G L K J Y N L U X o O M F P J L U Q Z S K A C N D M K V P X U P M A ; d _ U N S P H ^ U J P N B R X E > O Q X Y C D K C E @ Y H S Y ~!~!~!; ~ S S H R E L ? A W \ X E F V L U J i M K E k ~!]!q! !-"~#~"3!  ~!~"m" !  v @ ] Q Q _ G C L H Q H O N W H U H Z B L M S B Z U O _ Y I b R Z Q B Q V N I K _ Y U @ O Q J Q _ P ? U D L M q L T O H Y O \! "m#~"~!  n < ? c ~ ~ ~ ~ o } ~ r Z F V Q D V N _ Q R V K O [ \ O C Z [ \ \ Y S M P C h O K E S D G K M M J T S \ I R \ O N R X \ E W N M A J E 6 J M ] M X 7 L O W k ] E Q P {!_#`$/"~!  b N O Q T Z V _ G V J G Z R ` J N B D H M Z! !~!~!  ~!p" !) ~ ~!>" !~ ~ Y E W A T [ Y J M M V X a P S G W Y S A _ S N M L e E N Z V [ O c M T Z F @ W Y J ^ U N D N K _ O R L T P X O T S P Z N @ V c ~!^" !~!  [ R ` S M ` U ` ~! !R!  ~ U Y g ~ t ~ b e Q X J X E < I F C L R E P X X ` E U F L O P P > N H O N T A L R L 8 F I J Q J J H L F N L O ] L y ~ ~ n a D G ] \ K B N Q ~!~$h%""~!  d O [ S X _ Y S d P I P H U [ U ? T D P N f ~! !  ~ ~ ~ ~ c ^ b ~ ~ ~ o I ^ E \ D K P B V K S G F U X D \ P C K E T U P H S V H M S Y V O K N B Y S N [ L K n X T H F G X U Y X b V : K R E P W X @ S f ~! !  ~ ` U K Q W Q Q \! !~"h!~ ~ R X ~!,!~!  ~ Q X : Z R _ [ A F _ I Z E T ; K O R I ^ e P D S 8 ] V W F O ^ S O N c X N B N V F e P J M K B N t! !d!F ~ V X g H @ U T N U b! "c"~!~ ~ e T V U ` l n E Y C H A U Q J T E @ J [ R X L ~ k X h R ^ U R _ Y x g U > L P K a I N ^ K M 7 h N Z P M O [ A G A = I B M N X @ T Q N T K E U S I ? K O N ^ H ? [ Y S R c X _ N P U S C S Y X D K ] V Y O a l T T Y Y N ; A Z ` ~!~"#!Y ~ X ~! "~# !y ~ ` F X H S L Y M K Z K I Z A W N K Y P T H @ Y D b ~ } x a ^ S G M M H U R Y L X 8 ? V B _ L ; O z! !~!~ ~ q K D G X W _ S N M z ~!  ~ t W Z B z ~!V!= ~ [ V 8 F J T Q k H d G @ ? N T S N Q Q K L Q N L I P F Q R G ^ H 8 M T I ` @ ^ d W N Y B R O R Y H L W Z = J c L O L P O A J Q G d ; K @ H D M M E E \ T J T [ I A H H e J 8 F R : K W O W P I = ` O K X H [ X E ^ ~!  ~ o K i!*"~# !B ~ V @ Q _ < X P J W _ I M S S O P L S M R c M S S ~!J!~!  o K \ I ? P P D R M : W L X G N F E < ^ _ ~!5!  ~ ] N D T L N P @ L S Q l P \ T [ J [ ~" # "~!  f e I ? Y Y M H Q N J F [ i s ~ I ^ G : 9 P W _ i Q b R S S N T T W G O S P C A c N N @ k ` D G J f P P > T c I V J C W W F U b [ X X Q R ; Q n U z ~ v P O H X H S I ^ X E c U c O ] J V S E > U G U L P H L R Q v v X ] K \ ~!\!~ ~ x J ] D Y b V J O ] ~ ~ p R M < R R > L H L S M W! " "~"  ~ Y V K Q @ H J F D B K E ? J X I D > A Y z ~ ~ Z \ ] P ] J X ] K F _ T _ R ] b g b N ~" #X"~!  h Y T A M ` a R @ N I L B ~! !  ~ k ; i R U g ~ ~ ~ S Q ^ H Q K ` ? ] Z A M @ A Q V J O R L Q X R ^ L W F W F H P \ K G F S U Z i M T Y N k S ] ~!w" !2 ~ T Z P : O X V T | ~ x [ I S I b M Y g o g [ R Z _ a E X ` K N S b = t k ~ c O Y H N M j Q _ Y ~!3!4!  m H > C U V S a N [ j d! " "x!` ~ [ _ K U F G L Y B A 5 Q B K E J T L B S ? V D ] T z [ S c L N I H d E C X N 7 W > Y |!'!~!~ ~ ` B < T O V M F > > C R a ~!~!~!9 ~ a W h \ ~!)!~!  ~ [ R L B = T W J K I Z V T T N \ Q > b T \ T Q Z ` C P y T R [ j - S W \ \ U M = R R B G w! #~% #2!  r Y M & U Z S ~! !m!# ~ H W c C F a ~!  ~ h j W V P K < J B V H [ ? R N S M b = S H L b \ c G! !~" !F ~ Y I 9 E Z L B N N b N v! ! !  Z ] H V \ 9 X U Q R [ V L K U Q Q G J U = M J S i ~ ~ ~ g T > N N ] M N B Q @ N S W P X e!  ~ a ^ P D J D V S [ P \ h G Q ~!~!~!  l \ U R j ~!~"$!| ~ Z 9 N B M M ^ ? U L Y I G M ] c f P Z I U W D S R Q \ ~ ~ j L T P T Y K ? D J F J I Z ] v!~$ %~$ !q q K \ W ? R K! "I#~"l!  } X F S Q y! !v!\ ~ W ` B B H E T K I P Q E N Q I S 8 Y P ^ K F U Y f ~!y!~!  ~ [ [ O X J Y G H T Q ^ Q j Z Y O R F A S J D O J U F O O O \ C X G S M N S H X ~!L!~!`!  ~ y X O T F Q ^ U N E Y H L N P W K e E R A J Q [ A R A Z @ c W ~ ~ ~ ~ b ? P R Z ~! !~!  ~ X D R ] E D \ P H I R O G K R J a I a Z R B M L \ 5 ~! !G!  ~ R V E S ? 8 H W ` I J G R [! "d#H"`!  h F P K G T k! #=%;$ !x ~ H W J Q u! !~!~!  ~ R M ^ ` D M M S N S T T N T ? T K Q Q S R ? H R s ~ ~ ~ T P a F ? H Z 9 ^ W L ] R C Y V J U I H O S A P U S A b M G O H S ? W T [ _ T c ~!~"G"*!~!< ~ h D T L _ F O D V R = L ; T E J \ _ ; M M _ Y > V F P Z G : h k \ k X _ E U X e ~ ~ ~ c = X i I ^ N = R Y G M Y W N M ^ B P [ d K F K W R _ ~!B!~!/ ~ Y T D U M P Q N @ _ T Z f b o! ! !  z H G Q T U U L! "~$ ##!H f R S M S h ~! !~!N!  ~ O R M W ` Q L J [ [ G > < Q E Z N \ J ? \ b V S H d _ U I F A J N G M M > Y U R b L L D V H V 3 ? D @ G C V ; K @ K N O T Y H P N L g ~! !~" " !i ~ l T ? Q @ g I A T = h Y W Z > C U S E J U R e J R S N R ` V S O H ] V U _ [ K V U Y Y ] L } ~ ~ ~ J L R _ f B Y O O S F F P J V L Q C / \ g }! !2!  u @ J R 5 V W L Q E T V P Z C Q \ i c [ O P C Y U ] S }! !~!~ ~ m L A A M a y! "F#,"  ~ c O I J b ] N _ U U _ c N K O S M @ c T 9 T N W I T ] e G T B V V a I Q E I w z ~ [ R @ K T I E N F P M B A V A K h > E T J ` N G V D b ~ ~!"!~!m ~ S P F Y U H F U S S R H O J O X U c S U R t ~ ~ y P K D R > Z b G Y I Q P : P M > F @ U ~!"" " !  a ] H I = V T = > N Q W A K = B ^ N E F H X z ~ y c C a E U D T O O J K U Q N d Z T M H Q L U O S b [ J P e ~! !  ~ o P M G e s! "~#~"~!  \ V = > U v ~ ~ ~ a P C O T P N R P V V Z U R ? T _ J ; I O Y L R H R R Z r! ! !  ~ L Z O Y M a O U E S G P Y R V B B I W K \ I M A U O g ~!%" ">!* ~ ` K 8 d X 4 > R M T B c R O _ N Q M I k! !`!  ~ Y O A H G R T S K U M Y M @ G J J O \ ~!~#~#~!~ ~ X Y [ _ M L J L N S E T Y T > K O G \ H U f ` U L S E G [ @ F [ M R L O H K H Z 6 J F D W G Q X A N O H O ~! !~!C ~ [ N H O F ~!{" !Y ~ M B M > k ~!~!~!  } : M I ] D @ H L < M K V I J K B X A S G < S N a K 7 i ~! !z!8 ~ I M L N O J @ F T j J e Z L d S E F @ M T K V A D M @ c!)"Z"~!o | T R M Q S P T S R ? H R N P N S b I A ~! " !~!  l M B C f C B N X a @ U [ Z > P O U K ~!s#0"~!i ~ [ B L U f X J > A S G F L B P I X D J R Q T S S V R I E L Z H O W P U L Q J @ D I B D [ H H D L K M N R I ~!D!~!7 ~ R ] a V U o ~ ~ ~ e Q Y R P Y! "%" !% ~ T T F G Q M W ] \ d ] P j J W [ G L = ] Q N M R > U X ~! !<!  | \ T < L b T G S V I F @ W E R o > ^ G T F I Q < g A O ~! !~" !  } X M U N C V I H L ^ b L M Q O L [ P a n! !S!4 ~ U l N I g F @ Z D N M Q L D M > = K Z d ~!E!E ~ n e ~ ~ r N T L R _ R R Y N \ F N ] V N P Q ^ D X \ R ^ G I R P [ Y R E I W G T K E c \ _ \ @ Q e Q T ^ C T c ~!  ~ f J B = A J J K ] R M I R H O h ~!^!~!  l ^ A W X ; Q C b O F Q J I 5 N S D = G R N U L L J J V g y ~ w \ G L @ N C > G 9 e ~ ~ S H C R L L V O R K @ W G ? H Y R h ~ ~ y O H U J F J W _ R V L Q 8 H U 6 @ Z L K ` ~ ~ ~ W U Z 6 I W L C E L O W k S I ` Q N S W S ~!  ~ u X ~!~!C ~ d T J O d N M V W I Z F S j E M O N ~ ~ o i T U J J O ? C X W L M c D E Q K E X L M I O @ U D = O O ` q l U R S I G O Z d Q R R S P P H T t ~ ~ v ` R J O 9 d B W ` A Q C [ M I F > ] T G O _ U c E F N Z W b f H _ H _ \ W K P L d ~!(!  ~ h f I G [ P R U ] D _ X Q c H ` ^ \ e X D Q I L E N S ^ Y G P ] G A O B N 9 m U Y G \ Y V N > K W J > ^ R b _ T W \ F ? R B D W ~!~"b!~!  ~!L"~"v!# z X K > S T > F G R 9 B S G [ P Y ~!*!~!  } K P H Z M O X K D J R e E S M B N P K L Z J Y F G I ? H Z E Z S K h T G F U \ S Q [ V V b ] U T X W V Y G P L B T > E E I R G ^ _ R P X W P M ` M B Z 3 f B a P I L O Z X M G N Y R P n! " "X!  g E ^ E U P M = U U O G P E C V 5 M a ^ P S P N O O F X X K M E C S 6 I T J Q L T \ K A E K ; J F L > V D L ^ L F R Z O N f U h! "~$%#@!Z ~!/"!" !  s N U a Q c f O ; d W W = e V T }! "~# "  ~ d \ U D B < M K K E N M X = O K S K T P X N H Q O _ Q N S W D P 8 O T M G G C \ E Z p ~ ~ ~ q Q R N = K Y J B _ D X [ ] X G S W O Z V F k I K N L F V I b M J Q S : I W E O R O J = M ~!O"_"~!F r O M S M X U e m s b T D W P W E B L V Z U I O M M U H F > H Y U O T 8 M ^ M R R W U S J R P I E S I W J I D O G W H \ M Q ? g! "H#~"~!# n ~! !  ~ W V b B K ^ O X R = m j p I \ P e! "~# !~ ~ ` E @ Q D N > T U K ` Z K ^ J A E N S G C T O < T G V S P P ] S J O X Z A F S K E Z ~!n!~!  ~ Z K I D O S K T O ^ N N U K Q r | ~ k W W O S L H L M L _ C M S H P N D M f ~!  ~ } P c U ~!X!H ~ l Y K Q V M c ~! !  } M Q U M M M J W c F C T e S O \ N V K Q I \ X N K H J 5 W : Y S : X P > = D _ = [ O J U U O J H ? Z f \ M ~! !m!  ~ _ S \ h N H S O O F L G Q R j ~ ~ ~ g e N ] ~!X!~!  ~ C H S O H S P Q D R L I L > O O K I T ^ E a [ C I V : L I Q R I ^ U H U ] \ Z Y ? f! !~"3!Z x W M Z W 0 P d g S F Q [ O G q ~!J!z!  ~ ] P f O M V V P ~ ~ ~ ~ x [ L L Q {!v"d" !  [ U d g ~ ~ k P \ E V R R ~! !~!~ ~ j J H O e R N P Q F N W S a @ N I C M F @ ? N O L c G V W K I O I X U g _ @ C I I P R < ] J C N U H M U T U c ~ x d W P c K R [ I 9 K 8 G \ [ [ ~! !~!/ ~ S ; L _ w ~ k ] O I V R L c Y Q L V Z S I X F A P ] W F V G X G R T @ R N B < T F Q W Q J Q F ? J _ ~!M!g!  q J R H M S O [ f U N U S F Q W! ","x!n ~ \ ^ ^ \ Q R n ~!x" "E!~!  k ^ R f ~"q$O$ !~ ~ Q l! !)!  y U P F A P ] r! !h!U ~ V P J c Q _ _ O J Q ] M N J O W ] Q Y S P < L J G L N L Z M a R B i x ~ ~ ` R J ] B L ^ S S N Q I P L C D N O Y U H D M A O D M T V ^ T V L E M v! !k!! ~ ` J f P B W V U V Z K ] Y Y R I C L L E Z W S S M N [ ? 7 K ` T [ U 0 F X P J L I L R J ` 6 E M Q n ~ ~!  ~ h K U _ W F N F ~ C Z H D < K [! !~"*!L ~ ~ ~ ~ W R C ~!~#~% % $)"' ~ h ? W ~"(#~#Y!i ~ f ~" # " !  ^ O P @ Q @ [ ~!  ~ ~ J G W S G > P E V H V U M E _ \ M Y L S P [ > ` Y > U G = ; J W l z! !E!  h L U M O J R E S J N O U ] Q I H ^ X K B N G U N H A ^ U W P T ^ [ X e ~!  ~ Z U O U L R \ C I L 7 R R [ C T A Q K M I W H ; \ U J = Q \ E U : G 2 I P ] J [ d E Q I D P Q E Q K ~!<" !~!@ ~ T T L W K U S ~ I C : M O J M ~! ! ! ! !T!T ~ \ B H ~" $~& &F% "~ ~ a Y L x! !~!~!  j \! "z$ "~!  p Y J Q V S F Q ^ m [ D U K H F R C R B K ? T C F I U E 9 \ @ I X W A ] F U S K J M [ a ~!=!~!2 } W L ^ 3 I H G K O J E Q @ L S C N S ] Z D R U K E J C R L M c O A Q U d ^ a Y R Q P . K S M P @ D G K M X B V U 6 V O ; P H = P A [ I Q Q @ M R b F F _ G Y I L S R H Y S W V x! "E#># "U!X z P W H H = ^ n R L R O M V B O a g y! !~!y ~ h K Y ~!~#o$ #~"~!p ~ Z J J r i | ~ e k Y ~!~"'!~ ~ S Q P Z Q J O Q J Z S K U J R E P 8 ? o O J H > d Y M V Z D @ S S G N V a L W < L E T v ~! !8!  ~ S I Q B H U I Y R U Q L J Y [ _ J H O X Q N L N Z N S D G > 9 ` Z T P b C T d A E ? ^ Z G Q ^ F A Z L E F [ S V W e V T V @ B ] R L P O P E V O j ` V T T M ] Q H L P U n [ R \! " "~"~"4!  s ` G W b X O Z ] b G ? Z G T P Y M c ~!  ~ z Q J i ~!~"g" !-!  ~ R E R S X c ` ^ 8 ; U o ~!  ~ U T ` ] M R 8 P U G R X V L Y T H Z S I H I L X s ~ ~ ~ E I H R K K B Z g [ O Q F E c ~!  ~ ~ ~ ~ V I O O C I M J G K W S L Y J ] Q D U L W I Z O Y E [ H P ^ G a N M W U M [ N V O P K O N E S S ^ G R A D Z F F G ` T _ H G E > W U K @ I H Q O d ~ ~ ~ Q [ g I T a > X M [ p [ o ~! !_!Y!% ~ ^ Q b k ` L ' Z S U K A H F G V H H i g y p a Y Q Y! " "[!Y ~ [ ] P I Z c E U H Q S b N M ] i ] K ^ O X O R a T O M l V S P L I W B J N T S \ b! " !~!  q O > g Y R H O M C F K E M ~! !~!e ~ I @ D Y A I Y T ? G G U M O 9 K T _ A J H M \ T T P R Y N X V f B P T G C l X N E J L 7 P > S o z ~ b ` E Z S F M V I E Z X W O F K J M S M Z D B f ~!D!~!  ~ I Q K I H Z X X ~!  ~ ~ e ` v y b b Y X H F _ K O N U T Y M W ? D > O K R A O _ M L J \ ~!R![!  v U B R R C a > B U L G U H ` K V A J O Y F O U = K K F N U \ F Q O c ? D T T U @ {!7"~"~!X ~ Y J J M W O J J H K Q N \ }! !~!v ~ ] I N N O U K : P I Q O O T V N Q Z I S H N a M O Z J W V F ` B S L T C Y S Z ` M S P H @ L c ~! !D ~ a _ G Q M X X : N R E E D K Y I W @ ; ] ^ S D ~!~!~!3 ~ M ` T > ^ I N k! !q!r!  ~ ~ ~ m N X X I ; Q I U _ G ^ D Q c Q S D C R Z R P K Z X S L Q \ ~ ~ g c [ O L E L Q O E J Y Y Q E T F P \ F A O I [ U M V ] > U P d | c ` Y P P D U B P r! !~" !  f L J K H M U K M N _ T ^ T ~ ~! !  ~ X X Q T ] F D 8 J D d M [ ~! !F!  ~ P R c E Q L S V K @ T N Z E V E T I J S 1 G U P L ^ C B W ~!6!p!  } Y ` O R S H T H L O I O F H P < T v ~ \ T b ~!x!~!  ~ U @ N H H Q T n! !~!P! !@" !~ ~ b P Q C Z ` K C U M \ N Q Q c m Q O M n [ R P O T Z \ O _ O ] ` Q B U ` N T F N O Z K ; N ^ D O D V Q T j ~! !  V V < ^ Z h ~! !  { b F [ X Z R K f r ~ ~ ~ g ~ k U G X O V I S X O f ~ ~ ~ s j M Z L I H S E _ < R V L ^ v" %~(=& "  ~ ; L R P P K W X P X F Y N F R [ X Y E q B @ D [ ] M O R ~! !> ~ Q U X C U I M ^ T Q B > L ] [ V ^ ~! !  ~ [ X! !~!~!  k V P < O ^ D J U ~!  ~! " # " !  h U I E [ Q Q N T K U N 9 T G H V f ~!  ~ w _ Y M [ H G S T G L \ L S ? B P F ? @ H O S O = Z I X R P M ~!~"~" !  ` D C Z z! !~!~!  m g | ~ g S H D e P R ~! !W!  w i ^ N \ M E L `! !~!~!  ~ R F P K T J K P X R V F A S! %~2F< 2~%~!  N @ : N V _ Y 6 L V S _ J [ @ K ? K K O N W a W A R G R _ l ~ w X Y N T L W R L q Q T P G N L S ~! " " !  a u! !z!, ~ f W L Q : R G W ^ j j ~! " "~"  ~ d ` 8 K C E P L V h W K c U M A g ~! !~!  ~ I ] J Q D T O J = S [ L C _ G N > a L V P I K a I _ \ O O ~!e#e% $ !y ~ O O B d! !~!~ ~ ~! !]!  ~ \ Y D Y M q! !~"~!~ ~ ~ ~ ~ r b ; ^ v!/"~"~!~ ~ \ K N L U ? ^ F ^ W O N J e!Z(:< JU< (K!] o T V U [ V ` I H [ G T G G O W X U Y V W Z G [ C [ O Q k F W T Z U U O G P Z P I J H G > [ U D ~! !~" !  d ^ ~ ~ ~ u X ] T Q Z C I U M T R g! " "}!~ ~ E O S ^ Q E Z T ~!  R O M F D I ] ~! !~!  z Q ] I E S 9 ] C H T [ L A S Q L U = C A R K E g O Z L ] n!""t$ % #y!; r D S ^ q ~! !  ~ ~" # "S!  i T D U X ^! !~"I!~ ~!+!~!~!  ~ t ` y! " " !> u V B T @ N R B [ P M R S K V! & 2~< 2~%s!  f ; X c N R V P J G E L N [ a G F W B G g T Q R X K K I T X S C S C = P M a N L O V J C J H G L W ~! !  ~ a Q \ j ] S T K I W I I Y P Y K P p! " " !( ~ M V W F ^ ] H ]! ", B g L S D K V W ~!  ~ l L Y H X M S ? \ G L O @ L V O A Y T L J X K ] Z ] U V H ~!R# $ #%!~ ~ \ H I J T c k n e ~"/#~"~!  l P ^ K T _ ~! !  ~ ~!~"~# "o!~!  ~ } ~! !  ~ R M O V K N J ` N S G d ] M [ ~" & (1%~!~ | M Y Y b K X R M K M S D R H T E B P ? R O Y V F R L d V P P J T A K J J W R D Z I B M ^ = I E O T Z } ~ n E X N T C > 9 N C I T Y T 8 \ [ Q ^ ~! !  ~ q N W D D L K J p! "~ F G B L I W H U ] ~ a d > M T Z G V I H Y F C U U > U F H M D V N X b E Y \ C O p! " "Z!~ ~ k < W J a J U G Y S ~!*!~!P ~ Q G J G E M T f y t ~!:" # #X"~!~!0!  ~ e c _ O N V H L V I F K 8 J U Q V > U ~! !I!  ~ T R P G O S Q A P M ; W M U Y 7 N ; Z E O I R L [ \ g I M P N R H Q Q H J @ K J < ` W Q N W M [ M _ J i _ j d O W R O Q J F H @ W E O L T M A _ B g x T X R T T e ] L E X ~!~ S Z F R P V M D U U M J H W E L K [ ? J T Y I G ? ? Y G Y O < O P W [ ~!  ~ ~ J Q ~! !  ~ h S R > H M [ B ^ O P V u ~ ~ f H ` T > E M J V Z E q }! !~"K"v" " !~ ~ _ Q X J W A W R R E h H I X @ C L R F G Y ^ d S Y k M B U V C O J L Q R : ` M T L R N P L W V B R M Y _ L N S M Q V [ _ M K ^ H T V R K Y P F J W I F k Z ^ W O M F P U > N J K V C Q U V N M b T D o ^ V ? J ? W D V K T a ~ N M ^ G Y Z B O N P S L @ S ] I W E U Y D T W \ J ` b [ X [ R D [ L ~!;"u"~!9 i \ P o w f G h D A W \ 8 S V S V ] _ T N c J M R G \ L V F P W [ O m ~!1" # "~!~ ~ _ M M J e N T S Y W 5 S = W R R ] Q S @ Q P ^ > K E H V [ P @ O [ Z ] T Q : P ] } _ ] W F ^ I H V U H L R S U R I \ b H P O d X Y < Z X R L O I T G F E N C M i R K X E O U > ; O O D G N S S F N Q j ^ O N S < I E H W 7 O U A Z N b P \ ] Z Y W E > @ F a O Q P J W D V p J M ] = ~ { ^ N a J l ~"*$I$ "$ ~ A I [ 7 P K U [ B M T \ C I N F ^ T K C = e V C T B \ Q J S V _ S b i! "9#C"~!V ~ L E \ Y T M B a \ T @ S Q I _ N X U T O Q R N S K E K Q V X @ N P W H W R Q ~! !  ~ r Y M 9 5 N O ] \ H Q W F D Y C Z ` C 4 N R _ P ` K ; J ^ Z T Z F S F W L ? A H C K J B H Q D ? J W D H \ C ; ` V Q I ; d ] X \ B U F E ^ N S I P H P H M S V 6 V M 6 W O O W V U A [ W H Y W ~! !2 ~ g D D b ~!~#^#~"  ~ o R R Q G W U @ c ] [ I T K L L P U ^ J K P L T S J B W B T R D H P n! "K"~" !  Q Q V N f L G c S _ L J ; L H M Y @ ] d X W V \ T M [ 6 Q N R _ M [ G S T T ^! !~" !S ~ c O P I ^ J ` T Z I b V L I < A I U H I B J O U M U S O O U N n y ~ W V C K s P T c \ U J O U K ] Q L T S J X Z O X _ K > G T T L F ] X _ I C D H b c \ O J Y V S X ` T ~ ~ ~ s 8 J K Q ` \ ~!Q!y!  | L L Z } ~!~" !~!~!  h R N Y W D Z U @ R V R T K b Q Q R H D G T ? S A = N W L M ; N N \ ~!~" !- | V N U < O R Q ` Q S V > K > F M U T a U a @ A O N G ] U E g < E ; M Q Q U N f ~!~" !~!  W \ M < N < Q J R K R D Q K O P V L Y ^ A ] [ R ` ` H S B S f! !H!  ~ \ L ~ ~ ~ ^ O E \ S ] L L P ^ @ ] [ N c N C Q Y L P c O K K K Q @ P K A ^ 7 \ ] _ k e ~ ~ K Y P ~!i" !s ~ M L F Y F T ~! ! !  o = ] K Y m ~!~# #W!} ~ d @ K O ` U S I L G N O Q g N T e F G Z L S J S N B T U L M T ^ w ~! !  ~ r 7 S R S P P L R ^ R Q J \ R X Q U I E G M S C N Z I A E P P Q S F g \ C M H S ~!#" " !z ~ S [ H Y ] U K V \ C W V Q K Q P M : ] F [ = G L G H D ^ ` ~!~"~!~!  ] ~!~" !r ~ i N ^ P X O S X B _ O Z _ K K I D M K G M H A T Q S _