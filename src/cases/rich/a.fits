SIMPLE  =                    T                                                  BITPIX  =                   16                                                  NAXIS   =                    2                                                  NAXIS1  =                  192                                                  NAXIS2  =                  160                                                  EXPTIME =                   60                                                  DATE-OBS= '2027-01-06T21:00:00'                                                 END                                                                                                                                                                                                                                                                                                                                                                                                                                                                                                                                                                                                                                                                                                                                                                                                                                                                                                                                                                                                                                                                                                                                                                                                                                                                                                                                                                                                                                                                                                                                                                                                                                                                                                                                                                                                                                                                                                                                                                                                                                                                                                                                                                                                                                                                                                                                                                                                              X N V W X > R M W ? T E M K T H L F ? J B U < E J H O L M E X b G G R Z K Q B P K _ 3 S ^ = @ G G 2 O e U I A R M V i L X S H M U o ~! !  ] Q N N Q W ] > M H [ P ~!~$ $~"` ~ ` E \ c [ = H M I C N O E A U G W K ` O I = U b O O 1 U G N W v Y O Z V P j F P \ ~" "b!u ~ ; [ V Z U N ~!F"~# !~ ~ l 7 \ G P L Y N d Q \ X [ Q H G ] G ] \ ^ S L P d ~!N!i!  ~ q ~! !  ~ Q \ [ R S [ W X \ I K O \ M B K J N B @ V V P X M [ K = \ L W \ ? M V O b ^ V H L V Z < K I T I F M Y ] S c Q K P P T G S L m ` f ` ^ S H 6 ? D O Z K M \ ~" "~" !  b \ S L ^ M O L C X Q }! "_"~!L ~ Q O V L X ^ T @ P > @ U F Z L R I L S < N P G E Z P A f Z ~ ~ ~ X b H V O w h n o! " "^!~ ~ Y Q > M N @ d! !~!~!  w P K W U R Z W N M R G 9 L F = f u ~ ~ k U W K W ~ ~!~!~!  t ~!_"F"$!  v B > J Q U N I H J N A T H @ [ E M V @ H e U I X K X P L 8 L T @ P J L [ X L M S E A X 6 Z D Z : Q K I e k o v Y ] O P a ~! !x!* { m Z C \ P G F B N I X! "~$A# !  w I O a a ~ ~ ~ v Z P d ~ ~ ~ ~ R R R L K : [ J Q C I K I F G _ 2 Q ^ C I T C F N O ] _ Y ~!H" !~ ~ B L W ~! !  ~ q ~! !.!  ~ Q T I P U S c n ~ ~ k B a i ~ ~ l R H K _ c ` R S X H c! !~!~!  ~ P K T a ~! !  ~ Z ~!~# "X!  { G X K e S Z O J Y H D N M M C L O < Z K Q L W ^ @ ^ O 2 X ` M \ G [ b [ Y V G M Q Z L 7 V M C R D H _ s ~! !  ~ _ J V k! " #s"~!  V H ] O V M R U L G [! " #0"+ ~ W T Y R ~!B"#!~ ~ e b ^ _ a \ ` J Y L S L D W O Q L P R [ Z S ] K O S R I \ J P C > T X Z! "V$ # !0 b V |! " " !  z ^ y ~ r [ U S L F ^ E ] J | ~ ~ m ~! !~!U ~ R M U D C D Q K V P ~!W"~"j!a ~ a K ? c ^ v j y d y! !~!e ~ L M S B Z L _ R V 8 P @ N A I Y e L U X T L W f r x ] f O M I K N H ] O L K > 7 E Y D D = R E H R I Z k ~!^" !z ~ e J R n! "~#~# !+ S O N Z > O ` T O S O }! ! !  s X M C ^ ~"-#~# !  { P [ E R A P J M S J M [ B E R V L ] Q C W X O S [ _ \ O C Y G Z c \ P ~"[$ # !! f ? d! "3" !5 ~ Y ] R g G U U P / P Y _ ^ ~! !Q!  ~!~"~"  ~ r < N g @ O T V : [ ~! " " !  } F ] Z @ D M H Y ] j a ~ ~ l n 2 A J K Y M K Q ] L R U I Q ? P Q ` @ U h ~! !  ~ J K I ` O I K N ] J N : K Z a F N ? T E A V @ [ E U ~!X" !e ~ d Z X b ~!~"B!~ ~ _ [ L H U Y a G ~ ~ ~ o g v s P ] 9 Y x ~!~"~"?!  U G G A [ G ; T W D O V O L T R X F > [ I [ X \ Q V K W H I ] S Q Q ; ] ~!I!~!~!  q M h ~!B!5 ~ t R [ @ T > X @ N a R a D c!,"~# " ! !^" !~ ~ K D P ] d T \ R T D K ~! !  v Y E J S U ^ M F Z a X ] U I Z P P P K T N K I N T @ P H M X F U S K V ] i! " " !  w S I Y R O O N P @ U P ] K K M H I : L E P \ R I Z ] ~!  ~ d T X K T g ~!  ~ ` : M W V 6 G [ ~!(" !~ ~ M H N Z [ Q P ^ d ~! !  ~ ~ ~ ~ S O ] > N X S N S C A W P D \ O , d H R O W H R [ K O u g u K L ^ L ~ ~ ~ q Z Q G h ~ j n Z _ F J T _ J C I h S @ U k!T# #~"? ~ ~!  ~ e R E d C P E X L M H N ] \ g p G R K L = D K J K _ N R U G J P H T V S U Q M 4 W ^ O L M G O Z D B < ` u! " " !! z \ R R f M S X X k _ Y B W R T I V V 7 X X [ [ T N H Q o i N S V b X ` X e m Y E D R = C K R! " #Z"~!  ~ [ I m G G V \ @ f b y! !c!~!  w I R 9 g T 8 R d T M C F O R C F M D b Y = @ C @ d ~! !2 ~ ~ H M ^ F e B _ B C V U F L e E I Y ^ I g L M Z J Q W M o! !~" !U r k ` s J R R D \ H E K H T P _ P Y R W P S F F ^ H R = L C ; O K I N L M M ] B K ? K G Y B L , L I P U W I [ T g ~! !  ~ s ~ ^ _ U T R q ~!  ~ i Z Q [ T > \ J K [ X S @ U R O Z Q W O K H F N G B M L c Q ` N L K b L! " # "~!  l X W V W : R V Z D W P!+# #-"  ~ X Z D H S X P O W R N H S J T J S 6 A O Y S J P q! " "!!/ ~ R H G ] > G X Z ] O Q X ~ ~ ~ [ H O M R N L Y U W @ J Q s ~ ~ x e E [ a ~ w i P W P C K _ Q T J L Z I C e I L ` I X N I K E M A K E ^ L B P J K M X O D V F F B K = M W ? Z F / P ` { ~ ~! !?!  ~ g P F ~!g!~!M } M _ M R P M V A R A Q V W P G O W R Z i V Y W N K a F L K U X L V d ~ ~! !R!  ~ K L T : P [ 5 O S Z [ ~!5"~#B"  ~ Z E H ? ` R K _ 8 V G H M N J \ N U M M O K [ N g! !~" !  v B c ~ r d U H b M A [ ~!Q!I!  ~ Z G K O d G X C R K H G D V U O F 8 r ~! !  ~ c R D G L R ? Z m Q Q b F D V F C Q J ] S Q N N G O Q V E I N D T W J S k g I R T D [ P Z R I P Q L 9 V \ ~!~"~"  ~ Z H Q ~!^" !I ~ M 1 H b A Q [ p Y U M U P O B M U D A e _ T I P T F U C D W H V o! !;!  ~ ~ g _ C > D M D P M D D J U e ~!%!Z!  ~ H I Y K G S N R M A M \ I P M F Q K @ Q N ; = G ] ~! !  ~ a t! " !~!  a M L S J b ~!e!~!  | Z N X \ H [ \ Z P R E - 6 A > G X \ z! !~!~!  g [ B O [ H ` 8 M N W Q ? ] Q O O Y W T N N X : O Z H c K F H H Y x ~!*!  ] Y N N R S P M R P F ? Y H V y ~!~"~!~ ~ g R T ~! !$!  d N T Z L Q ^ ~ ~ ~ m G S Q V P G P k M W G N Q O O O Q O U P U R ~!7" !~!  m W J 9 j d S B Z W K ] K K N T ~ | r W = W I U J V F G N 9 V Q a L L T F H L < N Q [ H [ ~ ~ ~ u f ~"2$ #~!~ ~ N I M : ? ~! !' ~ b Y W Z ) X U L f F N W F K B V H Q O a! !~!e ~ a S J X J X G S N ` [ R P U V P T D X I C f \ P @ T C T C C U N Z! " # "+!  i P A S N Q \ Q ? Y W S F V V z! !:!  ~ W P P _ n ~ v d 3 J @ I @ ~!{" !~!  h ] F _ R e H U V L K K V _ R L E ` S E L ^ z! !~!~ ~ ` T P T G G > Q A P P ] \ V K Q Q W W A N S O ` X 9 U d B I J @ [ N O O Z M N U V C L Y ~!*!~!a ~ n ~"s$~$C!~ ~ P ? 9 R R f ~ ~ k S U _ N T O M R Q J < V M N M T R c F Q ~ ~ ~ n w Q E N D Q M ^ W < < Y e W O T Z = T H N D Y Y Z L T ^ G Y [ J S! # $i#M!= m Y _ B ] \ E J Z ? Y M Q Z K d z { ~ b 3 a L b W V ~ k ` K V I P ~" #X"~!= ~ R l ~ ~ ~ Z \ l 9 X Q A P O ; ? O E K I N S ~!  ~ | S S E G O V H S E d [ a S A A L I H I Q D Y [ F N T R 6 N Q [ Z Q R F L V b V _ R G \ U ~!I" !~ ~ Y ~!T"j"V!! f \ M L S E V J A \ @ M K T M \ T Y C O G P L P B W g e L g f d h d R A V G V [ O M O V F _ N T j r Z G G G U Y [ j R [ W S X A P V c ~"%$ #~!~ ~ K O Z H T T E T H _ V L = I U P [ ] C X T E [ h ~!  ~ Q M C S H ~!~"["*!  U ] ~!Y!~!! ~ T 5 J X 6 ` S H B P G K M F C Q J [ q ^ \ Q ^ X V @ K N E G \ d P A U N S O \ W W P ? O M F F B C V S G S M K U N ^ H T S T X T r! !A!  ~ ^ W ~ ~ ~ t Q X I C O R O H @ G I O I A W Z h Z F [ O 6 R c R k ~ ~ ~ b J H P ] C _ m ~ ~ l b Q ? M G h N ~! !  ~ e g ` P ^ ~ ~ ~ r M > R ] C X Z ~!~$ $~"l!  K F Z T K H L ^ L T W O T W P ? \ A E ` [ Y j ~! !z!  ~ Q X X W ^ ~! !  ~ f f ~!~"R!~ ~ W P ] Q P O 2 V Y J T K a @ O P D N R a J I K T J Z i e Z z ~ ~ b F Q V [ E T P K a P X H W > N P T f p [ W W K C D M X Z Q U [ ] w ~ ~ T V Q L S V ? 5 S H P N R G Q f \ a U Z O [ T A H < N Y ? I P o ~!~" !3 ~ T Y Y G P s ~!~!u!  { O N O < X _ ~!~" !S ~ ^ J a f! !n!E ~ J O L S Q W a ~!~$,%B#%!/ ~ W @ 4 A X s l b Z F X U I = ^ Q a M K I B c ~! !y!$ ~ b d V H T U v k O D l ~!E!~!8 ~ Y \ F V ` G W U O Q A 5 S Y ] R [ Q T L a Y \ R o! !  ~ ~! !~!~ ~ T P O ? Q K \ J I C W T L K L \ ~!  ~ ~ K O L X T Z O K W 4 Y Y Q j S I Y P ^ G 5 _ O K ] O S U S U h ~ ~ b W a N P a T _ u a A K N d! "~# "  ~ ] V Y Z X |!{# #:!~ ~ ] _ H [ N V! !~"m!~ ~ ] I U j! !~!~ ~ e J ? E V I T i! "i#="  ~ D P N J K e ~! !  ~ P M > C 9 U > Z W Y R A O ~ ~ ~ ~ X S R ? Y = Z U c W Y = e ~ ~ ~ K R I S M 8 H W I R V W @ b W V @ K X Z G X ] @ i ~!~"=!~! " #~#L!~ ~ F N ` C L U M O S Y B V D ] ~! !d!a ~ ^ H c T b d O F B P C P M O A C R U O ] ` [ T T J U 5 ] R F ~!-!B!  W O I R F R N 5 L N O T q! " "1!n ~ Y T [ H I ~!^#B#T!~ ~ I c N : U a ~!3!]!  | W V Z l ~!-!  ~ X J I K J D U W ~! !6 ~ m [ Y b V < ~!F" !~ ~ n P Y H D J U V F a G G M O ` k V W T ^ R F ] W L T W [ C _ Q J c = L L E L L E G [ L c R W P T A ? X G ? M j R L a ~!~" !~! "$#~#S!l y F H J Y 4 G Q O M U ^ U D V ~! !~!x ~ Z I Y P \ ] T I S R M I U i Q A ^ X X F E X 9 I T Z Q S V \ ~!~!~!  ~ U _ M [ W S ] I J > R M ~! !  ~ s Q B M P ` r! !~!~!  x W a S 6 Q L W j ~ ~ W I M U V X c p _ U b K O A Y N g ~ ~ ~ T G G D E E > o!R"5" !  h _ @ ; ] U g ~ v N F ` @ V Z Q U I h J T H b N > O A E L J P S O T P I G L G L b L V ~ ~ ~ ~ H T H X V V H T V Y N ~! !3!  ~! " !~!  ^ [ ? P K L F G E Y ^ L U W R V ~! !  j W ] L W L E ^ G C F W V 7 ] J Y U S U N M N F A W J P G M Q ~! !) ~ b X B ` U 7 G I M R C N ` < z f b C M N V L V @ u ~ ~ ] V J L W K V I K r N L ^ N P H X N Q U O I B K Q L T p ~!U!; ~ g S _ E Z D b k! !r!  ~ T S V I e ~! !/!  l N > M U ` 5 Q O O J V Y P T ? g f H T d E 9 G S C R f L H A R L n ~!e!b ~ a U B I P N L P Y T J L ~ ~ Y ^ n ~ ~ ` Q b H S T Q N W F F R J \ ] Q G T } i U O P F S J O ] [ M T \ O 4 g Y Q P Q j S M 6 C R ] Q M S P X b | ~ s u V ] _ b ] C U U P 7 Z M J ` Y h E L S N I Q L N E Z T R @ Y W C Q Z ^ R I M U W ^ L C < Y V < Y E e G V U {! " !~!  e L S H V N ] V a ~ t Q S T I G s ~!~"3!q ~ W J T L : F R N X X X = \ N E I U U E G Y ? I @ H U F J J G X Q j!O"h">!  v Y [ I Q B E @ H H N V W V O \ D N H A Z Q N O [ D ] < H E P N U I P F F T W Q L N R H D S M I N Q W F I J T T T F V I T ^ L J M B 0 O T Q E \ ^ I Q V Z G Q V H h s ~ ~ R V R Z ^ E K a P T N b [ E D K C N P Y C O R U X F V Y ^ F H @ D ? H I V T d N J H M p! !~!~!  d f P _ S E L R V Y L M N M M N d ~!~" !n ~ d U U B E B J R J N Q I S V G U 8 V H ^ S T > S T \ W U J C Z Y }! " " !  q V ? F M F ^ T ] Y B ] N b O < N O M H J T T : S I N E T N J Y B J T = A [ D N S V R N M T O W ; P I 4 W J V U I O b S Y O e F L F ] Z F I W K C N C C Y ? > \ O ~!I!~!  ~ > S G R T c ] O ^ E Q A V R J @ M Y H O = P \ T V M J F H P [ W C J G g @ V M E R U Z ~ ~ ~ } J \ R J = = @ W O O g Z T ~ i v X z! !$ ~ h X N Q \ a L L S F V Q X R F ; U G N U T M / I B I G R N O O ` N X ~! !  ~ P ] E G X \ I D _ E D H ; L L a N S U P c L R R D L I O ` ` G O D O @ G X P R e V \ ^ k U B R A [ X E 7 P N C _ W W @ < M < P ] I @ [ Y J F I N W G B T V H g ; W ~" # "Q!  b R [ C H W G J f W V ] J O @ X \ a ? T G J ` Y K D D T J U M L @ T F M P J O X Q i Y [ _ g ] Z I R \ C \ F @ Z C V V ~!2!/!  p [ ] m h U M H U M ; 9 T F X I J Z ` H S L [ X G Y ` O U U L N b = J R D ^ _ f ] d Q P Y N H H \ U U N Z E P Y N \ N P 8 A V Y O R Q V O ] E C ^ A G C G a I < L P ~ ~ ~ } Z U M A ^ F P H Q Y D ^ ] N Y [ @ A B M C X A [ ^ U Y E P V P D E Y U M R Y! " "~"!!  g K [ R T O X Z I D U N H Y W N g \ a Y G P P M G Z P W a V P ] P E M f T D W C 8 \ J 8 E G S d Q K ^ ~ v c Y P K P l!."F"R!: { R [ T F F W I > Y ^ P Y I I A X M C S F R P [ J J T T P I K M F P I O _ P R I I V N H U ^ R > L ? Q X ] S ? Y M G R X R E O P G ] J U ; N L @ U J Q W a ^ F 8 a [ ~!N!J ~ c F S B Y S ^ M D Z P 4 a N D H X V C S O I Y Q W W C F M G A G ] V R Z H O t! !f!  ~ ^ K H U ] [ B S A N K K L S G K < N K X \ 6 ? N = N E P S W S ~ ~ k [ L R O N ] @ F [ c P \ U U b S! !X!  ~ Z K Q S n!*"&"e!. p ] X N J J ? Y ; V E Q E E ? V X b P ` K Y S P K K V D K O < ; L n C ? M C ; M P M c H F \ M a H H K R E J C U I B g S F g @ W T \ 9 G Y S ? N 9 G N a V S O I N W! !`!~!  d W N R ] T X C I M H P G O D J T L O D U e U F [ V G ^ Q p \ L ? S R O O e \ { t W Z X 0 G E X [ L T G U X L W U S Y H O N W b ^ J D Q N P i P d ~!&!8 ~ d G R F [ L A J d T [ 1 ` Q X g!~"{" !  Z W T J g ~!"!6 ~ _ O Q ^ L Q K @ U J Z P U P K d p! ! !  p ] Z O I G ` A g T 5 B Z E ` F S Q R N @ 9 T Q V 9 C H ` H M Z H Y M W K [ K E X D V [ T Y @ [ ] N G M Q G J Y ` J ? E P W ~! !  ~ ] I K W + H : G L T Y ; F \ D D Y \ W N S P J C ^ 4 K O V M T K O R C _ b S Z W D R Q \ U J P F K G M M Z D T J U M L L P S _ P I V H V G O L 7 ~!R"~# !, ~ N R > G F \ N U H R B G J S `!~"f" !  ~ L W Y H \ ` m x P H @ M \ O C ^ V P U D M ] E y!n$B&R$^!~ p U Q \ Q a F G ^ G E \ M K V T K Q S @ J P L : L T Q Q C [ [ G f F \ A [ H C I K J T E b \ J ^ G T Z Z S O Q I F W V U a W q o d Q F O P Y Q \ J I L T N N I H _ K W j F H \ ^ Z Q O g Q V N G K d P b Q 6 9 P B O Y Q a H S I I Z N I I D P L E I O E M X c @ M S A M I = C S Z ~!L"~#,!~ ~ _ S C ? V 1 M C S K ^ I Q I P! !@!P!0 ~ ~ ] ` e \ b P F C : B X R Z O ? X 8 H ? W S _! $J. 5c.@$B!  X G M T P I O B \ Z K O P I O O U S X P D ; ` Q 8 Y L X ; J Q J H X I N C H W P D b ~! !]!  ~ ^ T 8 F Y T L M V W ^ N \ R T O Q D H g N X E X > ` L V Q O P R ~! !G!  t [ a V E M G M \ > S P O V e \ Y K P Y L L T O ^ S T J Q F Z L L 9 V E I J R l @ T Q J b N A K A S F D J k! !q!~!  m \ = G G ? R d K I L D R G G J | ~!"!y!% ~ ~! !(!  y R R ^ ] C [ T R D V R ^ C Z L E a! &~5#@ 5D&b!  j X X i ^ Z P T V ` J E S ^ I M K K N E ] N F I Q R F P M M Q ^ M X N Z V 1 ^ V V o"!& (~%~"  ~ f U S V W [ Z C M S [ N T J I G S B b K S K R X P L T M G d ~!~%~(*%~"  ~ [ [ O [ U S R G @ T E N O L T Q P Q O X L I Q ? M D R H E \ I S X h X r! !G!  s Q T H G I J _ O Y Q V i ~ ~ ~ b V V D ^ M L Y V ^ L e Y M R U C 8 }! !t!  ~! "~#S!~ ~ ^ Q Z L G Q ` a S P < M M I T K K ~$~.#5~/ $~!  X W H K T F J J F I S O B Z M J 9 A [ C G a < ] D _ J J ? J R V T W > D W ] R O Z! %~3#= 3 & !  [ _ X R Y L R C T H P G [ ^ C N g E D e U j U c L J Y M D c! %~2a<82p%~!  c B ] Z : I Z = C _ R J > O H J C I Z S _ G H K N K Q W L R N H [ Q x!~$~' % !~ ~ H Y C C J R ` b M ~! !  ~ ~ d U I M R G V N I G ? X O D L M I b e ~ ~ ~ ~!V#~$ "\ ~ T [ S ? O 4 F Z R ] L P J J Z R X k!c$~&~$z!| y E H I F X E T I \ g t ` c H Q M P S K b G 9 E F K I L : f H R O T L Q P P B A X L!h(~= K = ( !~ o X M Q Y H J L Z ` 5 X V R J P L M N a O T ] S A J U V Q V!P(~< J~<T(~!A u V G I H [ S V T D J N U T ^ V O C H Z V K ] C V V T ` J T ] V ] H! $~0 7~/~% !  c _ Z O B R H W ~! "U"~!~ ~ ^ O V F F D P T m _ E K J Y 7 J i L S e m e e! "$"~!~ ~ O e G S Q M O i H e U W O J Q G ? R e! !  ~ f S [ Z G M F H : O U ~! !  ~ Y R V M G U T P T > S F E P < P Y Z K Y R D P U S Z S j! & 3~=~3S& !  ` O F N I Q S J [ Y L H M B Q R ^ S P B J M N ? W N O O K q! %~2v< 2j& !  V E g \ J X U P ] i M V @ G X R Q D F @ Y ? N O K ] ^ ^ J I N H P i!3'.7HC~7~' !. y _ i _ A N L F k!C"~#)"  ~ ] Y R T Q U [ P R R ? B O E H ? Q 6 S M I K _ y ~!  ~ U H L [ g R F E _ H N ` = Q L N U C L S k V K L C N X O O [ I T ] d ~!p!~!  ~ V Q Y R R C O @ T X W K H N _ M ` \ S [ T ] P b H G : ~" %~(~& !~ ~ > d E J E V d W V Q Z V W < S S T E H C J S P Z G E H D G T ~!~%u(~%~"  s H = P G N D I F [ @ \ I X O : E R V M S H M _ Z A ? H 7 Q B B [ T X! $~/~7~/B% !  e @ G 5 G ` P [ g! !~" !  ~ X R Y T J J g S K M W U C 9 D O Y N ^ f O L _ V d ] ] Z ; Y T C P ` I Q J U E U h Q S B H A S O @ R A W K G R G K c P ? X ~!O!G ~ e f N W [ P [ = Q E a D S > K l P ~ d U N L V b A E Y b U ~!#!W!  z b H I S I F N ? L B ^ J R F < U T \ T I O > J d G V Y I B ] T E ~! !a!  k Z G N ^ H a [ e M J K T W N K R R I M F H G d L S M W H K O G P O Z K ~!}$~&~$~!~ h V G P _ = ] Y \ b i ~ ~ } X = G Z \ [ y ~ l \ ^ N = O L M O N H U L F G M X L V J \ X H C K P 6 8 G D Q I F M J \ L T U P C T G G Q W M P N V P U ` I n ~!  t ] L H V F ? @ ? U O ] I L K Z T ~!&!  ~ f K [ H R S O _ @ J X ^ S d R I \ _ Q U L N g X Q l Z L N ] F Z B M M Q R H F ] H P b M D H J V [ R M I U 0 B D S K S O I M R T T U ] A M i \ J M Q H J G K I I G F H T P P R ~! !8!  t a ^ G U V R G M K [ G T ^ I P I Y H O ~! !f!8 ~ \ ? W V Y ? b : W S P B A E Q O O Z I R P A L < G C C H h V R C K 9 I K Q T W R _ H Z O ^ R H H \ U O P Q [ X e V F I H ] h A S ] G P < C I ^ X!#" !c!  Z J T \ > Q 8 L P O W P V P b _ Y > N U V U L R k e y d d G E ^ ` O L E L F G : P G K X O S S M W \ E O < J K Z d \ Q D U I U E M S M K A @ R ^ Q M K X \ Q F S [ O U S K @ K Q S R P I Q M h L P W P T F O Z M N B M X C F ` ~" "~" !  a 9 [ L ` N [ T S T J Q G = M T W G b F K Z U c C ^ V P J L F N I P N T K Z G @ F O O P B O I R B G Q N @ R C _ F P P P J Q _ H M X Z L J W c ~! !J!A ~ Z Z T J O P D F T H W \ > L _ h I R M h O N J e ~! !I!  } [ a ` S U H E = h [ G G I ? U = X ? ^ R S Q Q A Z P S P G O K O F X P S V N T P a R < D P S T V E Q P H J Y M M ? L W Q Z K L N S Q S R C M Q 8 K ] L [ F c W B A ^ ~!~"~"  ~ Y T Q X j B R P : b [ L Z ] H Y M N O Q X B K W W P D R I S U : T ? E S W H J d ; Y E ^ N E H U Z M d S ; X c > \ [ P Q A Y I K b T E I ] D F ^ ~ ~ ~ q L P J V R J > D N a \ I G V O ` X @ L J ^ ] a i! "(# " !  ~!  ~ ~ r S L \ X J N Y \ D Q F \ N T W @ L U M B M V f O X L O Z S Z J M G X Q W Q N K S j \ \ F Z T D D Q V U \ G K K E S Q _ b ] K R G R ? S M P a k w [ V M I G ~! !i!" ~ R R H F V W F N Q J Y ] Y R R F F M @ L P M O ] D T D V a U L V M > R E X N O X X V ^ ] K > A K H C A Y @ Y O W e V N I f V U X d L c I N < ? T \ ^ c y a K Y Z Q P J G M S ^ ` R T T D R : Y _ Q _ M g! "5# ">! ! " "-!f x Z i Y S ] J G V E < A O O U M J ^ N O U N Q [ c P C X C I S a M F L W S H C V H F R P F F C V T H M L Z E U N U S B I 4 F S Y W b A O ] D ~! ! !  u S ^ V O ~ ~ v V B N N D I G a P H U H R ^ W J P Z ` O O O I R C H K N V W @ L _ O W L P T H P V U R U Q < S I V E T G M ? g M E M O I M R K G B O G F L Y W C L X c M _ F = S S 8 G ^ g @ ^ O X [ c I O a A H L L J \ [ ~!E!~!. ~!8"~#V"  ~ \ S K Y > Z c M Q V G W L < [ [ B D O M A ^ C H \ Q V 6 O M E O N O K X Q b E D I 6 B U Z b P J U @ < R F Z L I X F E _ O A [ ? M E P ^ ` ~!~">!h ~ ] Q T M b G U U X V Q K S O M c M O ` P F P A T [ Y O = 8 E W U I g 8 ` P C Q Q X T C L @ N D P h S J @ N L H E T N R X N C H O e B S E C V Y L Q H R N E O T 9 C Y G Y M H D H D B N H T C J N L L G K = R F = H N D Y g w ~ ~ ~! " "H!^ ~ W Y D W M E L A F D O T ` N W P R S Z X X a C S L U l ] [ V @ V R H R R \ S L K X O K M O a M a J G O K V W R _ G G i T ` O Q P O D N N c! " "\!~ ~ N E \ U ] K X K Q D M G 2 I = R F O Z J ` O E J \ O Y < K M [ N E A I Q F C T T 8 J Q C [ ^ Z S G H e P R c 9 K B S C _ I K O U I ] ] S K Z R G J U B D P P J V J L O K C L I P O N P R V W T U O ` T M 7 _ B Q _ M ? X b U G P O u ~!  ~ ^ U U A O E E I T @ X W O P [ N Z o a A P M C [ J N E R I D > N T C S G A H S D O V N M ] B ] K N W N I H G P Q c N N R I \ U R N Q L X e R ~! !2!  ~ g P J L O [ L W H ? J V k I Y K _ R I R J Q Q J K 9 U M J S Y Y E \ W H G E T L V P G c K Y T L W T n ~ ~ } T ? R Y Y L F T L M ] R Q V J U ^ 5 C Q ` H W K C ? ? I T P W T M V K : F C Q ] I W B _ \ N N Q ` V d ? S V T N < R N J i ] Y O W R U W B E @ < \ N Y n ~ ~ ~ ~!  ~ ~ } ~ ~ s V N G Q I J M c D M W I N X 8 K N U O V _ c i O P ^ S ] E N U O F D P O I Y b F Q V N ^ N W [ s ~ q b > H P N g E F I ] C Q O J : F P Q Z a X B L S > H F ^ G L E h K P @ K K P ] X J G B L ` f _ N I U p! " "+!` | X J X D O Y < F O H N [ K P W R D P N ^ [ h R N Z H H ` \ ; R E S T K V F X U M [ m D N I H B K _ I X I K R a W O B F J A Z S O d N L G S R J S H t ~!~" !~!`!s!:! ! !a!g!  _ a 9 S L Y H R R G O W ^ h a ] F Y B F ] R G H J S C P V A e V V N Z 9 d O G > : ] R J 8 I J O n I X F I R N U M H a N ^ 9 U U K I N B Q S Z O E Y ^ d T M N P H b F P M N C Y X _ b b V E ^ N U N @ _ ~!N"~#{"  ~ U R k V V R M D Z Z U _ b _ L Z M P 6 { ~ ~ ~ X H Q X J M R \ N H ` E Y 9 O J f L V O [ f \ \ U R V G 6 W Q Z H @ \ R E P \ I Y ] ` P I < R H @ P t!,"~#~"~!~!~!3 ~!]"K"3!  } U I k 7 C N b K Z X d ~! !  ~ Z J Z P L R T H K C R P I S = N a L F U A K I P Y ; V O F = R H Z J d N [ F X J K R N X F I L \ Q F R L M \ J V W S S J R E P [ R N R N P M O R [ J H U I P P H T \ U \ [! ","~!~ ~ _ R N O < P V X W M M e M R L a W \ \ ~!6!~!  a b V T P H O R Q L ] H L \ V B Q S [ T R L O M L F ] I O J W K L K [ b U R < X ] f A I K N M Z E T ~!*"~#u" ! !  ~ ~! !~!~!  u X [ F W W V S D = T b!E"{"^!I ~ M R N O P M U A R L H V \ [ n H B T V F H H U D U c c X O O I ] K O C N ? S 8 B S L C U S G O : D V W J R D K G G D O B B ^ A H S a W U ] P ] E D R N H Y L R A S B L [ ~! !<!  c M S V F P U , M Q F J @ Q X T E J I ^ ~!b!~!  ~ S Z W = H J [ K K G O W T A F H Z F K B U N P K S P W P C G T < U I I @ N K A J Q K 9 L = L < g d ~!." " !( ~ d x k w ~ ~ ~ b I K K O L F _ b [ < ~!~# # !~ y ` C L Q V S G P \ ] J Q I @ L K T L P Z P M > G R J ^ V N G S V N L A Y W F U O U N D M ? N O < F < Q K M H c Z R I F P G e J ? R M L K 6 I 0 E R Y P R R ; W I W 9 K D _ D m c R @ I T N M N N F Y I S D S > T N ] X W p! !  ~ V a ^ W U V S E K T U I W D L a N = R N R O Y X E e V T B < T A 6 E f R O K J O Z U L X [ g O l ~ ~! !~!~!D ~ k ? V K N h _ Y K E G P A W T H O ^ [ ~! " " !  l B ` L G W M G Y V @ ? T V P K P X M b U S I S U Y T S W g e ^ \ @ N d L R J < A X Y F U V J L B c Y C R U O _ V W X N Q _ L @ > V a P W O W Z F P Q ` X G N Q P a I b W O Q S O G O M N P M R T Z > C < W A Y V < < X W J w { c J V ~ y _ m H J f T X K E J ` S O Z U S L W U L X P R N M X H > I M V H Z @ K B ^ Y z! !  ~ ~ ~!R!~!~!Z!_!  ~ ^ K B A D P T M R G E Y @ I R B L Y _ [ | ~ ~ ~ B P N ^ H S ` D ] Q G K Z > l u ~ ~ x A L L V A K F T l ~!  ~ n e T K P X E j L J N W Z K Q D A S R R M I V [ Z ^ G P Z A R T L E P E E _ ] Y S ? ` Y U Q P L _ K L K 9 M W M L K V Y X @ N H P O Z \ F S X T [ B P L N ; [ a Y N a ~! !  ~ [ U V P C b i e B : X i M D O B ^ Q E F K M H H g V P P Y O T K J P K C R ~!~" !? ~! # #~"~!O ~ ~ g e N Z F d M H Q M C > C U P _ D K P X G ^ Y d f V O T [ Z I f A > H Q K H R j ~!e!}!  y ; S M W E ; V n! !~!G ~ a d ] H R S J N F P J ] P Q i S @ @ f Y J [ H P C I Q N X A M R K E ^ V U W X L Q X p q e W R A R W M R I F E D M K C G ? P O T F @ V f < 5 P \ g Q B E I ? Q \ K j ~!~!~!  w ^ X [ : U R V O Z A \ V E J L l U R I X [ ^ Q K L ] Y S R I T U R a > G ~!~" !~! ! # $'"~!. ~ ~ ~ [ C S @ B M T O ^ A T E ` b K K L R Z [ X E Y K F K B [ R O M P F U L K 7 W g! "|"d!~ ~ J P L W H 1 [ ~! !W!% ~ Y H G Y X U U O T c G T R T I C O H W T a Q F B L = S X 9 T @ I R ` X N O R M Q V ~! !  ~ i \ D H J O R @ D M = X L ] N F V L P ] Z O E b Q V W ; H L K T N K E R ^ ~!~" !' | O D N E ] < P N W J F H ^ U H Y W a B J P X M V > T I Y V L W K I I ? R ~! !Q!  ~ ~!h"*!} ~! !+!  ~ V @ E 9 W Q Y [ T V Q ] W W < J P X M P ; U ] T H K M G N D F V Y X Y B Q \! " " !  ~ : Y \ N _ S \ [ ~ ~ ~ z _ W G T _ O R V L \ G @ N d I U K P V M W R C N K L C P K a L ^ @ C H @ E K T G t! " " !U ~ P < O Y G R X K G T [ Z U d Y < Q M P E D Z Y Y W ; A ^ M N b X P Q S \ ~! !  ~ e M O E J I X M E U X N [ X I B ] S Z 9 M M G K _ L D J L ? O m D ] I a _ d h v s V | ~ ~ ~ ~!A!~!w ~ \ O N U R Z V D M V f t s x P K a L K G d K F Z Q S Q P O R Z K U A m \ @ [ ~! !  ~ T Q ` P K O J R S ] R n g X A ~ ~ ~ ~ V a Z d H > f V H B e P \ ` L ] K T T L M S F H B O O V A U U H ^ = o! " "#!  v I L B I e @ O [ U F D A Q . U S _ Z I W R B = E a P C K R = N W I W V Z Y d z a \ T : M D Q N G a G G M [ S [ ] ? P U H X Q f X Q B G A ^ W @ ; N X I N B < N V \ R K d W H ~! !h!  ~ l O S Y X 7 W C K c ~!)!  ~ X ^ D P S B W X < Q [ P P M 8 C N ] I R H R @ H b d Z c \ Q \ A R [ A R [ A ` ] @ K d! !~"(!^ ~ < O V J K E P ^ N P O i O Q X Z N N G T H L L I L H U C o b [ ` \ x! !r!e!  \ H K L J M _ [ J ; K d x p q y { r Q ; W Y J @ T X = C I U P J L Z J c Y e 5 R J K [ b K L O Q F ` J X @ H d E S I I C R G F C V X 9 N c ^ B Q f R K N E F k O [ Q ? F Q M W [ ~ ~ ~ ^ F a R S T I J M b o! !~" !) ~ T b F D d W P U p J C M F L P Q K S H K b j E D A V T o Z ` L M ] \ O I M N K J O q!D# #~") ~ Z V V 8 O O F : 8 o ~!  T S 6 e D S Z P R P N ? F < P {! ! !  ~ ~! "~"~!a ~ I U P T F F P [ a ] f ~! !  ~! !  ~ U T D V F W H X F W Q A \ ` ^ C ~ ~ ~ o ] Q T c Y K F ^ B Z S J ? F I [ _ I ^ R V E H K K Q Q A 9 C N E K Y U T K J N Z K U W M M M P O U P d W R U N M B E I L M d ` n ~!s!~!  ~ C E O G Q P O e W = K O W K E e V = F J P U N I P K W T e ~ ~ ~ X B H K L O Z Z U w! "~#&"  ~ M O G < \ G M J 9 z! "  N V P K \ E R B W R A N L \ ` ~!~"~" !  ~!~$ $ "H ~ x = X X = L > F R ^ ~!~"u"'!~!~" !Z ~ X X M A S E V [ @ K _ O _ X j! !n!4 ~ Q D G ^ F A H Q G X U R L c O K N H N M 7 < O J [ D _ U M Y S S _ V b K Y 6 R \ U X E _ F W P M M A [ Q V R T _ C G V J Q > H W t! !  ~ p I Q X C U P N S ] W A W O E P O U U E \ > N V I P R D O ~!5!~!/ ~ d G Z P G O N J V ~! !6!  y N H O @ _ R ? X b ~!w"~ ] u ` a H T Y M T ] ^ K Q @ [ ~" # "|!  ~!~#|#~!~ ~ U S K N D \ = H L c ~" #>#)" !~!~!6 ~ S ^ Q X I R d Q Y X L X D ] p ~!a!x ~ z [ h K Y N F Z B c D T \ J H J G J S H N R W L O S J M M @ E R J W G ? J W N M @ N C ] H < G G U L _ ] D B M a B ] F K I W G E P p n b W d ^ : S X A H L N L C ; A T @ V H _ Q S N K [ ` R L @ Z ~!~"~" !  z Y S T [ J Y H ` S s ~ b Y N T O C I G @ X ` ^! !~! !  ~ h V V Y R X P ] L J < Z `! !~!~ ~ { ~!I!~!  k g < F Y T Q R \ M ] ~!Q" ""!~! !  ~ n Q Q L K K ? T H S \ L U P F ^ ~!  ~ w X M > D A E H W J N P > K H P @ W X Y H U Y N y o b b [ @ V M U Q W L F H _ F M O S G P P @ a W N R \ ] N a > Q V = L W R ` O ^ [ H E W a T Q T X F [ b F c R X H P Y R T Z O N D M H X > I D J X ~!n"V!~ ~ g R H N X a \ G W Y I ] K I 0 T P _ S a N S b [ d ~" !~!  z m _ B \ k ~ l G L Z J g m ~ ~ b I ] { ~ v [ S T = S M S [ T O @ a ~! !  ~ ~ [ c K U B K O T S R b h A M M Y 9 Z O p c U c O L L Z A M ; J A O = H A V S V E \ T I J o! !$!  ~ K N Q K Z N 8 ` D O T F I I J R : < N R P R K R Q [ K c > N J I U T P R T M D = N N Q @ H X X L P X R L \ ] L F \ Q b V J N M T c M V W I M q ~!  ~ ~ R ? Y V N K O F I C B S L _ R K R 8 L D K K W Q a b" !~!  z a U ` ~!/!<!  ~ K Z G V L N R X E T M R [ L S L K E Q T P K 1 K [ V \ i ~ ~ O ` V A E S F C M ^ W E L I R _ [ N P J g ; U ] g ~ q h S L J ` ` C S W ] U W _ S o M t ~" "~!~ ~ _ Q T ? E A F ] U P \ T V ? ` F K V L : [ F h O _ M U D W R 7 D O M \ L J A S H X N Q H T P P N V Q I [ N R Y I Q S O E Y O M V \ M L Q Z H O l v ] R P P E M V N F J I c < D V O O H Q S ^ S D Y ? M @ P! !  ~ W X [ Q! " "~!~ ~ ^ X Q Y @ U E b 5 M U T X L D X B O N D L U P J L W G z! !7 ~ Y V I C H \ R ^ ` f O X J O Q R f h!  ~ ~ d |! !~!~ ~ _ T G B I P P S a E K W ; 7 @ [! "+# "> ~ _ B Y = V _ l ` Z V ? J V _ A F S ? F ^ S G P W K I Q K W W T Y O @ R K : M Z X P K R H U F E U C ] _ V e R K N ] X S J ; X W F a G C A < 9 D N N \ H V S W C B H [ B X M R > U O I P J B S O U V S ^ J C z y W U S W ` ~!~"I!~ ~ Z P B W \ P X G S V > U L P @ Z E Z B U C M J X D P c ~!{" !d ~ @ W > Q Q H Q O U [ O W T L O m! !~!~!  ~ ~!~# "~!g ~ L P N J S @ > L J S ? I D Y Y ~!L!~!D ~ ^ V S [ o ~!  ~ e \ H U S X M [ p I E N L W T ] F Q P Y T I ^ V a U V > S P c ^ N E O @ N M R W V G S Q @ R W O H P U K G Z T = G T V L I X _ O Z Y F F T H Q Z W M W ] F K J ] K T Q 8 c N J [ e P T O H h K E P E G H g! !0 ~ e \ > W N Q B > ^ F H Y b H K M R Y < K O O R L U O Y I ~!T!~!8 ~ [ Q M H S F [ N N O S X K T X S! " "0!= ~ ~!~"~"~!" ~ N b P Z D = R W D ; H U Q L _ W ~ ~ ~ U G n } ~! !~"!!} ~ W ? D j F {!  ~ ~ U K j I V X E ] I Z L P L J K ] ` \ J U Z > T M P J B = K ? O ; ^ J U @ \ Q S L Z L = U \ E b B A S O W E ] 8 G T ` M C R ^ L R X J K H M ? X I @ M G J < O M U K \ R X N N T I S F V b u ` \ C V Q T T L ` B T H G L d 5 U G N o O M O L M K O H L m ~ ~ ~ b H J [ Z B T \ Z j M Z D W L > Y ~!E!R!  ~ Q ~!U!e ~ o K P P G Y T c ` J ? e O Q Q D T a S L U ] n! !h!~" "~!~ ~ a H \ ] m! !S!~!  { Q Q L J T G M M I ` R P E G W B \ S R U ^ @ ^ H \ K F i V = R X ? R ] @ H E G M M G M L N R X J G 7 L V Y G O A E L P U W V W L Y P [ E c T l [ Q Q U J R F L F I e Q \ C Q W K Y J O S ^ S ] Q H c T J N L P L ] \ O ^ Y J W M ] L X M J K [ Y Q h [ ~ e K Z H @ R N J [ O [ R Q B C = K e j ~ ~ ~ X M ~! ! !  { S X V Q W F T Y W P P Z H ^ f C N M D S e m!=!~!~!~!~!5 ~ G Z O U g ~!t!x ~ g I V R C J [ O a _ S V W J M a T ] O J M J _ @ T Q L R @ _ 9 G R O B T H : _ [ [ L X U N _ ? ? C ` L S P R T R W a E X O V T A D R S S H ` ~ ~!  ~ g 4 R Y Z F B Q J E 7 N P L Z O T S W Z Y D \ X Z M [ J W E g F R Z F I Q N X K K [ \ K X B b ~ ~ p R ] O U E S W a ` ^ H ? M M f I : O W J : ` R b R ~!~" !D ~ e = Z E N V J N W T I Q Q J M D I C Q c M ~! !&!  ~ ~ ~ P g P V K D i! !  ~ E [ J Q S F O E H ^ D X 0 L W E H i _ C \ A ? Z L F O K J Z U R U L B L O S S P V J K V [ V L W = F O R I H O L B V \ V ? V W m U U Y Q J u! !~!j ~ c Y X T M L K I F T M P H c F G Q M ] L U K X B a Z N T \ Y ~!&!c!  ~ G G I [ G Q Z G Q C P ~! !b!  q J d M V G N > O J E S R G ` : J C ` C B J H P R ~!r" !L ~ X Z = D U _ Q _ V ] Z M D L P H M : T Y N \ b ~ s V h b P R 6 H I U Z Y } S _ L L D G X C J D C ` M I N L R J \ Z R N @ G V T M S R [ @ = N L a N ^ P S O O Q [ Q B N a ; O a < M U A O E G D Q T [ N M I J E N P O Y q! !~!~ ~ b Z S g K N P U A G [ R @ N S P M O F i E G R B X Q P F J ~" ' * &~"2 | Y V ; W M J G J J ` ~!l!~!  | ` X P M R R X N \ H J M X Z V g h S A I L V A = v ~!  ~ g ] K [ S d H > M @ L M H O c U Z ] A R F D P O P O W G > a N I Y E ] H I R R \ L Z R [ . J T [ B @ ; J F K ~! !g!  | L V H _ P D O X N Y Q Q [ P X T X ? R Y H @ : B f H R Q E R I Y X i I E [ Q P G P O S M Y C G = b X ~!&!  ~ d j k N ^ B W o V B X P K C f K K M I _ b K V M Z O S R =!$&O6 A!6X&x!( R G Y C H V L g D l ~! !  ~ Q I G J A I S Q Q a S ` m b ~ ~ ~!  ~ j H N P [ X _ ~ } Y e 5 S L P g Q P R ? P P N D C W [ I M Y T K _ h T H 9 9 D I R Y 7 O \ L N a H O Y i R ^ X R L _ P D H K H |" %w()%~"  ~ Z : I P Z d D C T R L H N L J Z _ T ` T K G N Q @ U O U n l X ] D C U R e \ W S g I < b V S T L T b ~ z f ~! !  ~ Y J Q M ] O d G R L T [ J M 8 O \ : K O Z a M \ e!p*:A Q8A~*&!~ [ H < [ B D S A F G ` s ~ ] Y Q O C N M U U F H M J m! !~!~" !~!  ~ 9 _ R 7 U J K V R G Q B W P @ N ] C U [ X P O A H 8 E S M D j B Q Q 5 G I b I D O _ V I H W D G [ K W L K A B T P O T D O j! %"2 :~2 %^!  f E ; H C F X Q T P Y D U L > U g F ] B < O J U Q _ i ~! !  ~ K D L ] ~ ~ ~ i _ T H P : P R G Q X Z D S ~!9"I",!  d Z H T F S L O O K F M V _ R ^ R = [ Q ? @ O O R! &~5~A 6 &~!  X ^ C : F U X M P J F W G e b T K I @ C c : S K O e ~!v"w"i"'" !j ~ ] O p X M O Q T T U ; Z O J E Y I V 9 O < ` M P P \ ; ^ M K Y Q Y O Q a F K : F M J Q S T X P M H K E S _ A I J U K M Q ] g!<():~Hm; ( !^ Y \ B H [ U N O > Y I U P I E W V S [ W H M H X R R ~! !~!~ ~ n G T U! !T!c ~ T V L L > J Y Q Y M A R ` ~!~### !Q ~ F N R P Y R Q W \ P P H Q L A ^ R C J T Y S a Z ~"-' * &i"- ~ K M [ Z Z U ^ U Z H D c o [ J c Y d V ` E R N Y Z H {!K"S"p!~!_ ~ y a ? F H N S V Q c I E P K ^ T W M F ] ` _ Q Y N K I I L S R > G Y I C S O I _ T = M T A @ ] X P Q ^ O ? 6 V ? M I H : O V i! %]2 ;f2>%T!  ` _ A i H Y Z P O Y . 6 J L M D U P H [ G J N I L W t! !~!~ ~ d @ H ~! " " !  v T L = M K L Z X b R S J ~! " " !  k P V Y V S ` U F Y O S F E b ^ N Y U Y H T D J M P ~! !~!  ~ a U B Z 7 N N T T < E ? q J U M F B G U F Y L Q Q [ b x! "0"X!~!  ~ M U ? @ L W > [ D ] C Q R S ? G C _ I N Z M O c M H T L f H U ` O M D N 7 C [ < R Q K Z J N V X Q D H R W A R Z Z T S P I T e x" %~(S%I"  w [ a Y M G Y H d M P F Q > Z H W i M E _ W O L J Z J ^ ~! !  ~ b \ \ h ~!P!  ~ y D L R e N J P J ` L R V [ ~!  ~ ~ [ S I Z N @ D D N Q U [ R E J M Q ] K ? N W K N B _ \ Y W d \ _ P R T f P V M R H d J R a ^ R Q G a \ U < @ G Y N W ~!:# #~"`!  ^ ` J A K a P [ [ X P B S J K R N I J I @ C V S L G L T P O < F X a Y N R ^ Y @ T f 9 P Y j l ~ ~ [ Y M e O 8 T I T I C G A : @ U {! ![!  ~ I J B X T D I F Z Q Q W H L U W L _ J S L H 5 ; E O ? O V k a F X P K V W ~ ~ n Z O n ~ ~ w Y R W A a X I S I N Z Z V K R Q W X U N W M T W D @ U O L F S P N ] K E \ M D T I K U E ] R J F L P D U X T < L ? b C P = [ V K D A T I M K y! "~#g"  ~ R X J ^ Y G Z 5 ^ U C Q O J T L N D X < Q P @ [ 9 Z O N @ M ` K E S B K ? V W F B Y P \ _ b ~!8!" ~ a T M ; > L W _ Z M U H A U X Z N ] Q _ ^ \ C P T S N T @ : P H S T Z Q Y E I U M U K Q L 9 ^ W R G \ e T Q U Q X G g L R Z ~!~!~!  w P O R L I O A P j a C F S J C N a M [ P S L E T @ T B S W A \ [ \ P L S O X : > < N Y ^ U A G E O ` ^ R T H R R G H P F H M 7 I \ D = P M ] }!D!~!  ~ b J C P J Z W A E @ R F E N ^ U C N ? W \ J K O M Q H K J W \ [ S ^ [ R G P V T m N O K T c! !~!~!  v V T V M = [ A L Z \ K Y B W H P G B M ^ U ^ S A S L U M D O F Q T H I I X O P X L Z B H X J S ^ E N E Y ^ O I M c _ ~ n w! "f# !~!  ~ n a ] C B ` ^ P N U E C J W I E C H B ? H N [ R W S P 8 L K E E V O Z I O X T D ` < P I > N ? H E L I D I O X S C P Q P H J X J G A M P Q f v ~ ~ m X L H G L I S U 6 V ? Q R N H = L K P ` ] R K M M < N T L ~ ~ ~ o E V _ Q D R K I V P = W ` ~!=!C ~ o T T T E J G S M R _ P Q S V P G M M Y E F K Z J S Y L Q G P _ P S V H @ P D O O P I S C N H O V E U Q Q M O N b ~! !~!  ~! " "y"."(!~!  _ V ^ O L e t ~ k O E L N ` X T M b z a H _ b ? J Z C F H I U W b D B I S J W G G I Z a Y K _ W U O > R H V K K G X N U N 5 G L < X O E Q U Z ] W Q c _ E T J H S R L D F G > S W P U F G @ R > b V U @ X {!2"I" !  ~ i q ~ Q O K M O K M U 8 s ~ ~ i > W P W H I S F N Q M D F J W V T O K @ @ Q V @ L M ^ F R A < X K J S A = Q D I L ? Z E R Y I F X Q E J S O B \ g! # $C"~!  ~! !b"~$ #~!~ ~ P T Q \ ~!I!~!  h Y B ` U n F m ~!  ~ t G I V _ M X R O L @ N M X U 6 N [ ? H A N L T Z N V X T ? S I < K T J L C J P : W N D Q S X H H J D J b T f S J P M K I < N Y T Z ` M E E D P \ W K W P N [ O ] ~" $ #~!~ ~! !  ~ ^ V @ V M W 2 K \ = m e P J 7 ] A S @ I B B K L M R O Z P S Q 5 O Y P C W O R Y Q V M \ Q H X 1 N S _ P U S O I L > S = O Q J R @ P \ O R r!t$ %+#~!) t X ~" $ #g!~ ~ T U \ q! "z#!"  ~ f K L R ~ h ~!=!~!d ~ \ d R P ^ 7 _ ` W F H U @ F b F V H H H U A [ I b E 9 a P [ > S S @ V Y E L P U N I R V J S d F O O K R Z K N K G J > D C N I o e Q E [ I T B O U Y J L Z W Q `! "N$ #F!k! !m!~!7 ~ i V d O Y H Q Q H O I S < [ \ Q K \ q H J U B > ^ F J U [ J Q L = N S W D R N U C S L T N E O S S H F X Y E _ H [ @ S W W M C U ^ O H S l! "G# "  ~ g Z y! !~!~!  e V G T f!$"o# !~ ~ K N ^ W ~ I ~!6!~!3 ~ X O ] E L U X R 2 T T R V I L K V H T M I D < U I [ H F J [ S Y E F O \ P ^ J [ X D U E Q S Y X b F E R G P _ K H ` 2 P N E ~!^" !_ ~ L P ? J P M I [ > ` N k ~!["~# " !  ~!B!~!  w l I O Z Y H S O K B J b I @ C H D S ? N _ Y M B c M Q X R e P \ N < R d O K S = U S T Y T = I R 3 T V [ S M @ I B @ G I N < M Q a ` E K B x ~!  ~ h W N Q k ~ ~ o M J K ` X ~!#!~!  y Y Z F ] c T { ~!  ~ u W J I J G _ 9 L O W Y Y S I K N P A B 9 N E 6 _ Y B : ] ~ ~ ~ e \ J f J L S a D S K M K Q T J S Y T D I U = Y ] D @ Q P T ~"~(S,M( "] ~ f S O a O M O N M P ` ~!~#:# !S ~ | ~!  m [ 8 K B R G W [ K Q G Y b R W O X ] L g a B S I O E W K L U S H X F A J A X D \ O 4 C X I H ] P S P Q > [ Q G B @ L O U Z < L c F J O ? I J O Z x f E N L f U ` f Z T \ V : O X u z i U T K S [ L n Y v V n X V O W B H _ R 6 X O B L Z B P G E U T ^ S U I X S D _ ~!~"h" !  g W O n x ~ r ^ N D > ` \ M Y b G K B X Y I Z I Y K M T j!_(m;0I :~( !` b H ^ N L C A W > L J ~!P" " !  \ W T ] b I T G V E M H H O P L Z J V K X R M L V M L Q S P ^ U = N M W T K R J S R 9 ^ P Y T L N N \ R N R J 7 W 8 E = M \ K f J Z Z L B ? U K V P 9 F V M V [ M D N B [ D K F D @ @ H L U M [ [ O ~ ~ ~ ~ ~ ~ _ f N F H R W ` < : T M Y D ` V @ T A a ? U _ X M L M V > T X! "~$~#~!` ~ N Z t! !~!  ~ Y K = J b K ^ T 9 G G E N R ? Q ^ D T J q" ,JH \jH~, "  d F P ^ P D A H N G ] h ~!  ~ ~ j K L W ] T P [ a O > 8 K X Z F @ M N V ` O A S > g V X O ^ I Y @ I @ H S X J T I N W U ^ S B J Z H D \ d M Q V N M I T V c _ V ] ` \ K P F L Q T \ K Y Z Z F ^ V Q C H Z Q O = K R I K I ] H M V |! !~!2!~" !_ ~ H P h M U W O T ` P P [ B N A M O P G N A O O H X M Y ^ N R! "~$}#~!| ~ [ b ~!," !~ ~ U A N N ? C X T J D V J V S X W R Q R F \!N(\;DH ; (9!U p V I X X d R Z Y ; T G ` s f V v X W h Y < J [ [ M W a O q h N H H V O F _ Z V W S H M [ H B Y V N G [ F ] N S M I J O A K a K E > L Z J I O X O T V N ~! !i!  ~ J T Y W N U F J D b Y I I E M T N ` ` L I G ^ R > J D K D C S \ ~!~"~" "Z"~"  ~ O _ J J P D U 9 H K H N J R P K L G < @ M A M X D D C T Y W ~!Q" !~ ~ i c [ }! !w!B ~ c ? U B C O N R R I Y H > T U O O ] R X P ~"~( ,:(;"] ~ T O < X [ [ N ? B ] M G T ` X P O [ N Y R K W G O @ O j ~ ~!  l A O P \ ^ ~! !  ~ X I R C L ^ 9 \ \ Q 6 X N O D n ; T ] Z X V L C G ` D Z O X T V K K ~" %~( %O"  x Z E A M h R ^ Y N L R V J P L S ` v x j @ [ H S M S F O K G Q ~!g" !~!~"&!j ~ K A ; A H < H S O W B P Q : N \ L O S ` J @ \ H J V ] ~ ~ ~ v ~ ~ ~ t E N I W z ~ ~ m = R L X P X U V N V G U N P U [ . R D N V Y ~!M!~!h ~ a N X N R j X S H [ I e > I V [ O K D P ] K J P J R V R u! " !~!  m ] ^ W ~!9"y"r!7 ~ R Y h M H Q L @ F c L ] [ = P W [ G G S N E G > D B R . G P : O t! %~2~;~2g%s!  d H F B U W U \ C : F R F ] E O x! !  ~ { F E R I b V M S [ E ^ ~ ~!  ~!  ~ e [ G ; N G Z R R ^ M Y U [ 5 V S X U F A W P ^ d i s ~!K!~!) ~ V ~ ~ ~ | V L K R g M c I \ L S S ] V G J E Q \ S X H T V X I H a G W W m Q ] B G H Z : W W E Q R P ` ^ > M \ T I Y L J = I U C D U a ~!N"~"~!v ~ X T P ~!~#&#!!W ~ C ^ L V T V T R K Y P T M [ l x ~ ~ l U \ Z V P T L c M ] Q : T b!S( ;~I@< ( !S [ X G O = V U V I T J m P L [ i ~!n!~!  u S Y L D R @ ; I P K \ T n Z ~ ~ u _ 7 S [ K N ] ` H \ H U < O G O M T ` O Y W ` j ~ ~ ~!7"~#~"  ~ ~!)!~!D ~ S Z D Q Z O C L [ E W D E R N F a \ J S O = = d ] I U P N D ; e R P E L Q T O Q S ] O Y S P V X L Q E c X ? M B d V e J D U l! "k#T"B!  s ? B ~! " !~!  i E X S S A Z R G V P L c @ X t! !N!G ~ \ _ S G P H H U R M Q E K d! %~2 ; 2T%_!  d C H ` : S Y U Y ? t ~ ~ h J P ~!(!, ~ k X G Q H Q N 9 F O M A M \ L!~" !9 ~ Z V E L Q Q a [ D H U A j @ O K Z G V O I \ ~!g!~! !@# #~" !  ~!~"T" !  r H K X X U ; V I S U S b X O ; I J Q d V \ F I R U E S ] D V S S K M ; H H M N @ D E Q V X P R S L e N T Y S T P J L U R Y p! "9#~"~!  s D M \ ~ ~ ~ v k ~ ~ } f R e S Y G ^ C P F = d! " !~!  ` Z G [ Z ? X < ? Z c P X M q!~%~( %~!~ ~ A P Q A O Q T _ W k! !g!J ~ k N k ~ ~ q ^ ^ K G J ^ C S N m \ X @ C N#i$z"~ ~ q H N N Q L F S M B R ^ R N Q I I S > N J g ~!e!~! ! !~!~!6 ~ ~!D" !e ~ L b J Y Q H X H H ^ ^ T R ^ T D H W B ? M N K W R \ I A I L G O H F E Z S \ ] E K E \ 6 S G F L F O K D Y K B A b D K N W V O ~!|".!~ ~ _ P C A d T L O ~! !u!  ~ W O ] ~ ~ s W I O K W ~!R!  ~ c P E J Z > F N e X 9 ? X E X ~! !A!  } E P S T H Q Q R A H k! !~!~!  i Q Y g d O G Z I I ] N K F Q ~ ~ ~ ^ N \$;%A# !  c I \ T N X N A n O [ N 3 M S F [ N C U M \ ~! !  ~ x ~ ~ v ] f ~ ~ ~ r H O ; ? C C G ? J F 8 D W P = W D N ` \ @ X ; U \ V T \ I i K ] ? L V T 8 I L A Z U 2 M a V M Q Z P V I R 8 U L K = J V C P S d ~!  ~ l X J J Q G P K [ ~!~"b!y ~ [ a ~!X![!  _ M K O Z Y ~ ~ k 7 C [ \ V [ k J X @ X ` C M O S O \ I M \ : M C V T O V a U y ~!4!  ~ N M X G E \ P B 9 D M ? I G ~! !s!  ~ \ L"d"~!~ ~ Q Y D A g } f Y U M j F H Y U L N D d d e T f c o g B d X k \ M \ i \ Y < Y M U V L U U R 5 Q M T F J \ J E K S @ G F O D N N V 5 Z Q F O ? X U S M H T S c [ F N Q X I : \ W > Q R ; ` C C T K U K d ^ [ f l P [ H Z b f Z O S ~!z" !m ~ Z u!2"~"~!s ~ \ b V > H Z h d W G O ^ P X L V N ^ L c _ O J K F O Q W L F > W 8 L P R W F \ v ~ ~ i K F F V Z D ^ ^ G I U I O U! " "q!l ~ ? I ~!  ~ _ P M R s! !T!! ~ X Z W L A b _ O F R S > P ] 4 [ N P S P : V O [ T O K V k H I T b L ] W P R O Z A 8 N M ? Y Y Q J D J H ] D R 0 J U L Q X Z I A G E P [ S C K ] S S F [ _ Q T A \ R Y I F Z V ] K D M G C M \ M N ` H P : H M R t ~!  ~ r ` h! "~# !~ ~ I n C 7 U K ] b X U ? P c Z K ^ T R M W S B ] Y F N < F X K S K V S Q A V P F I P Y b N L Z I 6 \ ] U G P E @ a ~!s# #2!~ ~ Z V M ` W D P I T ~!~"~"T!# l U E J V K ; h K N S F [ e g | z A R K \ ^ X [ Q b N W I ? G E T d I Y B O G M M Z H A O U K a ? X W F K I H a c M M M V J F E S I H N C Y F K V ~ ~ j K W I E U Q S N S S R O = I S K < Y H W L \ Y S L L O S O o g R \ W r ~!\!~!  V \ S O k N Y m v ^ W 4 P P L E ^ f M @ M G M P b O G K L Z ; c N Z Q e I 6 ] B J N E : 9 V P ] T T U V F R G R ^ ~" $ $""  ~ ` L a L X U K C S ~" #Z"~!  ] ` L [ X @ J P T Q @ P F ~! !  ~ ^ P S [ P ~ ~ ~ ~ ] = V V M W > _ U K ] Y N ^ @ H L W N N Y X \ X R ? R E S G H L Y M K K F [ D Y G C F I D T ~!~" !T ~ [ L N G O \ ] O g ~ ~ f Z X b ` N H ] _ U H U ] S M O S L U L J S _ _ ~ ~ u F E W V M ^ ~!  ~ ~ W Q N ^ Z J M F Y F Q M ` ] N Z i O _ U H S M E K T E D K P b W j K P G > X K ? T C > [ K = = ~!~#~#~!~ ~ a S F S P N \ M Z ~!/" !~ ~ i D R H S > L ? Q H M L j! !~!~!  x N C G ^ ~!;!w!  ~ H F O V F V S W V T V I G [ T S a H ? V W g K X Q L M ] g j X ` S L F R N T F S K Q L Z g!s#c$~#O!0 ` _ W Q ` H X ~!"!~!L ~ r T P T Q Q ~ ~ ~ u ] D \ D b J G 3 F O S X Q G ] Y S U H L \ ~!&" !~ ~ v R P V E B S P X P Y L Y V U O W G L O V U L ] I M H Q T S k ~ ~ r O f N N a Q ` E ` X A = [ u! !~!~!  n T T J M ^ P ? N : Z ~ ~ ~ ~ T ` L M Y K U P R = V F b! !p!~!  ~ I A L m ~!~"8!y ~ K ] O O W < \ V c = Y R D I N W K M L L S K W F X T [ ~ ~ x h T J ^ P X F M M R Q K I V ~!X$$%~$ !~ u M U P L N Q! ",#w"~!  ` T W V T q! !~!@ ~ l W M T I ? Q L G M F = O ] V D > U T f n ~!G" !~!  ~ g V T ` C @ O _ D \ Z L L E K U P T K [ F S < W ? G C Q i ~!6!b ~ q W U H V a J Z Z 7 W [ W J d ~ ~ y Q > K H = L S J F U I e W R S [ K R K L J ] E M [ Q F U x ~!  ~ Z T M @ _ ~! !~!( ~ N D R f D L J F E K M G Q Q N [ J K I I W = H G N ^ y! !<!  ~ M ` U N \ N K L U X a L L P! "k#_"r!  b P S G Z O m! # % #~!~ ^ J ; H K x! !~!I ~ d h a N W H \ [ J M S ^ U ^ L ^ P G X ~! ! ! !J!*!M!  ~ y ; S a H L K F O F X H S N M B [ A > K F F V \ W D C l! !~!~!  ~ B P D N K E E O R X M Y } ` R Y E M > N O V S L H K N Q Q ] [ ? T V 5 V ? 5 M P A M N U Z ] X \ S T J P R F p ~ ~ ~ T P Y ] l ^ K I Y P R H O X C J M C L H U O J 7 C ^ ] ~!b!~!' z U N V Q W G ] = O U Q U W Q s! !  ~ v T D S L G W o! "y$.#R!F r J Q Q I i ~!2!R!~!  t [ A \ R _ Y [ H S N X P H U ^ O ~!~"E!~!  ~! !~!~!# y ` D I P _ \ \ Q _ [ \ O ] L f W J C L P S G Y K W < \ ~!E!^!  Y S P J W M X 9 I R \ \ ~! !  ~ 8 P L W [ K H U G M U : B Y U S R T F V W Z ] d _ R : S C ` 6 V P M O ? Q > = D [ Z \ W G ~ ~ ~ v Z N O B Q F F Q P = L U V = b B = N Q ? c w! !  ~ g d f P Q [ W U S N V S G I O ; ] Y U X D T R L S N Q ~!5!~!i!  z U T ? K > p! "C#H"2!  j W X R H > [ ` Q O O V G V C i! " # "#!  t ~!B!~!  ~ M [ I D e T J I E Y K I Q O Q T Z P @ 9 [ J [ R c _ b _ ~ ~ ~ N X H T P 8 X X > V Y ~!B" !~ ~ x Q W > P [ W O G W Q [ _ ` Y U F V S M d c ~ ~ j X M P E C ? M L N B Z Q V F W S A Z Z ~!-"&" !  k G ? < K S R L I ` T F P N M ; T f Y R N L u ~ q R I _ ` F R K ^ J I : D L T W G W W ] R M H N @ H L E Q t ~! !  ~ k W E \ O g! "w#~"~!  n Q V P a y ~ ~ i O X P ^ [ N ] ~!a" !r ~ d } ~ ~ ~ \ b @ K [ Q M U L K S ; M S M T C P L ^ U U P M H B B ? I Q Q X F W V R G Q B N H V _ ~!V"A" !  s T V M Q S F L c 5 O S U 9 O H G L S ^ ~! !f!  ~ b K J E O T D ] T A P E H S ^ U F c U ~" #~#S!~ ~ Z J D [ L Q A K W F X T U U N d C B D O J O [ [ W D U T M R d P Z 2 F Z 5 N X H F U X M T S d A ^ H T Z g ~! !~!0 ~ ] P V H R ~!~" !v ~ U C b @ ^ ~!~!~!  \ X V E E F S f ~ ~ ~ f T W ` W Y E N Y P a \ U X R K M I = S < ] W K \ T L U ^ O L K E N ` P Q R K Y Z F V I O W P S S w ~!,!" ~ Q _ Q K K L ` Y ^ 9 F G X d D Q S Z S K v!/" !~ ~ | T 7 M ^ G P Q e V Q ^ R X I 0 ] L W ~!]# "~!^ ~ Z X P I E I R c C L Q L O H R I Q G Q T J @ M F T Q X A N G K A ^ R U F S W O M X N Q C > U O d U \ E b ` ~!@!~!9 ~ Z O J ] X h ~ ~ ~ p h S I E ~!+" " !: ~ H T S Y Q S _ [ Y I s M ^ Y W b F B L O U N W F B J P I T R Q ? U ] 6 ? = H N U V H V L ] ] V @ H a N J S X > b B U [ V { ~ t Y M R W L ; R O W I Q M d N Y S G H P F _ f! !U!3 ~ _ T K F [ ` I Y J X \ M Y 8 M U D R c a! !O!> ~ h _ { ~ \ J f X M N J N F \ H Z S Q V K O B ^ A M P C U Q [ U P M D V Q F U S f Z O A N Q I W ^ E V M [ : k q! !  ~ w P d Y E a ` [ V Q ^ Y S I P e! !j!~!  j d U H J N a P ` K Q N J O q ~ m ` B X O Q C O R \ L N W K R O 9 D X L K \ Z Z / L T ^ ~ n Y \ F P Y V Q ] M W ^ V E ^ H O e B V I U 6 T Q D I X F R Z R H b [ M ` Y D A L | ~ ~ { M H N a L Y X A Q _ G ; F B K F T G Y r ~!  ~ | x ~!~!i ~ i G K X g G P H ? X D H ; B [ V ] _ ~ ~ r Y P F R L > C V M U O I C O Z N Q [ O J D O O G J d V N R f u ^ X H H V T X Y T H W I = J W X i Z ~ ~ h f X P ; B D Y M N E 7 > Z a ~!G!  ~ R [ U M H U H X Q a ? B P O c P P I S E Y O e f ~! !2!  ~ Z ` \ 8 B S E T R E O G K f , O ] S V N Z O c W Y ] V ^ a W [ b P I E Z F Q L V Z c N Q N M Q Q H N D I @ T E N C H T N K U ~!~"i!~ ~ ~!9"y"K!& ~ S Y S Q W C W L C L ] F G A O d ~!,!~!  e I H d S S = J M c L Y P N \ J P ] Y O c L K T ` _ Z J X R W M J C X Q c K L = F D Q Y d _ D I W K q > R U L ] R G O J Z R A S Q ~!!" !~!  j W P U T V [ M \ : X I a Q \ _ E c H Y J ; [ n ~!~"~"  ~ [ U L Y Q P a W R L N N ^ 6 ` K I f O C > p O P V C Y J I F N 3 T Q M b ` S Q I D ? Y I A ` T Z M B X A [ C Q Y S L T W K Y! "~$?# !A ~! " " !  | V O P R H R m O K E P ^ O L F T! "~#X"  ~ Q G H M T ] ; I f Q G S P ? M J B H C V X Q R Z O V ] K R P [ A X J N U T M K Z = c o ~ ~ ~ O T J I Y S O L Q Q H W B b R C G R w! !~!- ~ ^ X Q \ K e c V > W \ @ @ T b W K K < C V Y m! ! " "~"5 ~ M D G 7 I T A U O Y I Y B E ? X J i T ^ ] ~ v M _ Q G Q Z N Z R k G N N G M L K M S K U K A W m J U Y I \ [ G I ^ L R J F V! "3#~"~!  z ~! !  ~ l : Q E Q > W X > c l j e Q X ; b! "_# !~ ~ E P J U Y R W ? L B W M H H R > L U T S E \ ] U > G L V V A I X J L V R U O W K P k ~!b!~!& ~ S O U ? G Q I K R Y V U [ ` U P D T x ~ ~ h O K U R \ I L S ^ M O U M M L Y H L K R X ~!7" " !~!~!  ~ R G W P @ P J E F ^ [ U R W R G H C D m y! !  B P P F M M L H P F N c T K P M N G P T N Y c \ @ L J : Q H V J [ d [ V Y J b s! !]!> ~ f h w ^ ] B U D L 9 Y T T Q g ~!  ~ W C M [ ~!E!~!  } S H W H H A K S O K T M I N G T L X O ] m I J K V Z J D F C L Q F S Z T [ Q H I W f! " "#!5 v T V H Q K B J 9 g k d [ I J Q L S Z Y x \ ` ^ : E S V q ~ q v ~ _ i U U W G T N T Y M ~"1$F#~" !  ~ \ K V T S K C E C N ? Q M Q S L = K J < Q ~!~!~ T J Q X B K R [ C d O = V L S _ P A b G O o d M [ M T [ R G Y J P J X : P N c U e k ~ [ Q [ E ] L [ M ` O N O d Q M ~! !~!D ~ T Z Q V ~ ~ ~ S L g P T K 5 X Q O G P a N D c E Z P I M U M D Z R H X p \ I E O H ? M M J P Y P H h ~!-!V ~ R Y ? L Y F J _ ~! !  ~ v O Q L n p ~ ~ \ T X U O N ] r! !4! ! !V!/ ~ W H Q F M V = I d ~" #~#A!y | ` V I S N R 4 M [ ^ F Y G a h N O F L J I ] ~!~!~ 4 U V A N C Q U S K H F M Y M G Y g X T y ~ ~ R a S X \ @ Y D M Y H V \ F = G M P ^ W S M @ ^ M [ O Y M V I P O S K s! !}!: ~ ` U W U X F T K L T J F V S S F T U Y [ G R W Q Z Y E H c F B I P O \ h F N X U X X D K K Z ] D J ` ~ ~ ~ ~ ` J ` O O Q S Y ~!:!~!+ ~ H D I }! !~!~ ~ b G U A I Z ~!~"H" " "O"U!J ~ Z P G Y X F M P ~! !~!} ~ o a M C E O U W J I D T ` L K X G a V [ K b J p ~ ~ T M = [ J V D Q a G O = X X I V H T L ~! !G!  ~ G D f L M _ ? Z C X M [ ^ J A W U A K S L ; M W H F J P W I i O I A c ~ ~ ~ q N R \ G G ] ^ G H Q b I \ T J D T P U L Q X H L L T I K I \ J L a Q ] R @ V C M D K N H G E P U s ~!S!~!~!j ~ f Z P L Q K R ~!"!g!  y V F W ~"Q#~#x!~ ~ Q O O b ^ ~!u"p" " "~# !Y } \ Q E J Y d I Y U j ~ ~ ? \ 7 C E F > J S F X > X E R X Z P P ; R P P K ^ U { H H = N Q J V ^ F R S e ` N T I E _ X ~!8!~!B ~ K N M Y N N T E O 7 f S V P H ] K F = E R ? B P R T N V L O [ ] R I ` X c ] K : D C P > L J N L M X _ R c W W B P O S U W I B W _ U = B M X K i Q S P U M V a ] U U W Y T F R g! "Y#-# "<!  y \ D I M R N b ~ ~ ~ d O R ` ~"u$1$ "  ~ Z M I ? g ~! !E!-! !~!~!  l M W P N J W W B T T V F L J E P D K ] O A L [ U G V x ~ ~ d U M U L ; a 9 Z \ M f P O K J W N X E 9 [ N M [ H L G t ~! !9!  ~ W S c M T K D \ I V N P L ^ Q Q G L ` R Q Z c d N B S [ T Q Y d S d T V a I O T M N Y W O Q R E a Q D E N T > > P \ Z W G G P J a d Z K J D S [ _ ` O N T Q G F B @ D A T d E n! " # # "@!6 ~ X [ < > H ; [ a W Z P F U N ~!z# #d"-!  L Y D P U S ` ~ k s ~ ~ j i Y S J Q N O Q X L ] E K W N H F T M G F R O D K d ~! !Y!  ~ N A U I D I X e ` ~ ~ a K D P U O O S W e K J V S ` ~ ~ ~ ~ ~ v c G U Q C K E @ H ] P H c I D M D S @ G H V Z K T R _ 8 K P K N W \ F d I E < H P E N a N P ^ K Q U V < W I W R T U c E S V M Y C W R I R D D U u ~!  ~ _ Y W ] F L Q H J K u d j ~! !J!Y!  ~ k 8 f _ P ` S S : Y G T M I I V! !~"~!~!  k Q X [ T Q _ Y N M a \ U E F N = M B _ A T I O K O G M O O U O P E I T L b P ~!~"~"  ~ p O ^ X ^ J i ~!!" !  ~ K ^ H Z X I O C Z Q I I X ~! !~!n ~ ^ G G V B : F @ F E Q H P N I L B G M 9 < R \ J X M E ? a U H M L M T U I J O V R P ^ c X X X V ~ ~ j J H A @ R H A F Y E L K > \ I N U 8 ^ O W [ b ~!U!~!  } O W L _ J G 9 W ~!  ~ r i j ~ ~ n Y Y N H C \ C E S \ 9 T V F O U T v! !=!  ~ j X R R \ @ G 6 A = O Z N G T 8 M G Q M N N N = P F I Z A Y I K : F X O F [ c ~!b" !~ ~ Y H ] Y Y Y ~!M" # !v ~ [ [ V E T W T U F c T \ L ~! !~!~ ~ X ^ B O \ Y R U Q F k = O J e Q S K S N E M O U N Q L \ 7 Y P T J W C M K = Z a V F L ^ N ? h ~! !C!  p X N S R > N J O N U R W ] J \ Q S Y \ Q I i ~!~" !# ~ R K T U a O i c! !o!4 ~ ~ ~ ~ w P M F Z N V B G P S L A J B E R H F Z f t ~ i K E J H M ] S g U L C P R N G ^ G B L E N Q R N j I C O Z R L G N b E C U L V y ~!  ~ t _ J W V K K ~!I" !~!  ~ W [ 8 8 = P P P L E N h n n ~!  ~ n h A V P T I X B > L G J N ~! !U!  ~ c [ K S F Q V X ? Z @ T \ N Q Q E H T O R X X Z 8 J B K g ~!P!~!  t S S R Z M ; T W ] X A O ] N Q R Q f X \ Y \! !~!~!  t P L N I c Q L ~! !a!Y! !c" !V ~ Y [ K E = Y Y A e K V T R V I K P W H G ^ G S [ I O U X B P L K L R ^ A ^ d \ ^ ; F V R D @ E T [ W R b > M P I B E H R K D U \ k T Q S T ; L M A S ~!  ~ ~ ~ ~ g ] d R < O G S R ] { ~ ~ | ~ H T L X _ Q H _ P G D B M M ~" %~( & "  n L = m N a Q Q _ K E M U U O T U b D N < O P U ] B T C _ ~! !  ~ v Q U ` c M T W U M P B R R S U S ~! !  ~ f ~! !~!{ ~ b [ V T C F 8 H U ~!  ~! " # "%!  b J b Z X I _ F ^ V M N H L g M K H ^ U Q W T L Z Z J = ^ J G Q ` P S ~ ~ p j H [ B X J Z R D F @ T I > G ` K P W ] V W Y L J M O P S Q Q K @ J C [ a ~ s ~! !e!  ~ d S Y Y _ N V ^! !Q!~!  ~ T U H V V A F Z H R L M ? O! %~3 < 3 %Y!  Q W D N M L E Q F ` R O V [ J D J d K J Y 8 Q J [ X N Q R ~ ~ c b Q R B G R T J ^ Q U A R S K [ |! !~!~!  w u! !|!F!  g O E K S S E S c X b x! " "~"  ~ L A P A K f \ O ` s ~ | I ; S S X G c H K E F U R M N L Y N P W H f ~!O!{!  y P F b J ^ I I M S Z = O J S Z B \ E ? C T i C > E E 9 E c U H G H D X R E p ~!~"~!~ ~ ~ ~ ~ z ^ P T ~! "~"~!V ~ ^ a K V X d C L K D P A X a!^(~;~Jf;~(7!~ [ M L O Y O F P U G > I Z H J G [ J R D T W D ` S J ] _ ] O [ O D S J F U ^ J \ T M E C Z D O N k! " " !  p ] ~ ~ ~ ~ A J U B Q X R A T H B r! "4"~!m ~ T P L W B L L ] ~! !9!  ~ S T S K K R T I Q @ \ K Y U R S B M T L b! !~" !Q w L U O F M O C W P B ^ Z H T V K X B Z J ` P K b D Z N L 5 J Q Q X W G L D ` ~!~":!~ ~! !~!~!1 ~ { c q! " "8!9 ~ W ? U Y B ? Q W g \ F Q Z Z! %~2~;p2~%~!  X I H D W V G A F W C T X G = N V K R B O P U N K R P Q E R D E G T V G K Y K P M E T X \ M Q K \ ~!*!  ~ k Q D [ c E N G T O W Q V R E O g g! !~" !1 ~ H S E O O @ Y n ~"*#~"~!  c T ^ = Z U O 9 W I T M E b 7 F P F T a _ ~!g!~!  t F Y S g R [ R W V L [ J W [ P F A R N J ] O ? A O I K P A O l ~ ~ M i B U _ y ~!3!  ~!~"~# "~!~!  v ~ ~! !  ~ q B ? K N L S = W b K U Q D Z ~!~%V(G%~!~ } V J P F Q H Q C W O P A O J ] X E I H W @ O 8 X > Y I ^ ` Q O V T K I E Z ^ U L O K H N F [ H E ^ [ ~ ~ \ Q S W U O L \ E d M U Y ` K W [ V m ~! !  ~ ^ @ X M @ 9 I R P! # $e# !G s D L ; G E N W W @ S H T T M J L P W O V b ~ ~ ~ O Q E X C G 9 G J N S t ~!'!  r _ Q Q E X V P I Q U V b U F o! !~!~!  Z O V S N Z e ` ~!0" "~#_"~!~!'!  ~ z ^ l F o X V O N E J Z V [ Q K P F T p! !Q!  S S U J @ J E _ M F f H V I J V I X Q g M > X [ I Z < ] M B T C N S A I P > G Y Q ? X O Q W P V L S M < W U d B G I W C U V L S P J K H J W @ b Q V b ~ V ^ M S K = W N G i ~!~"~" !  b W ] X E W N N H Y G 8 K O K K _ Y L D P a t [ L a k T a D U E U N f h!z$~' $y!~ z Q [ m Z < D S Q M V @ D N ~" #E#c!q } Q R U K ] M K Y ~! !~"~"A" " !~!  c G W L K U W _ D L g [ W O F M 0 P ; S _ ^ G D K [ > V N L ] Q O g X Q H I m D Z J V > U X T T K M D A Q L B N P S E = ^ G E M F X E W V M J ] P N T G N T V X T D [ M ? Z S M Z G V K C @ T Q W d ] \ : V P X Q Y C I D a ~!  ~ f ] M V S L L M L I A R S I F i ~ ~ ~ S Y [ Y G N \ H T S R N V B D I [! $z/ 6 / $O!  S Q J P K U P G J @ V C Y ~!~#C#)!u ~ U U b W S W \ D M q ~!H" "~"~!~ ~ ` I H P h ^ = 8 L K H X Z ] U O ` G a N ] F _ G T F H P H [ S ` \ L F A D d T t d Z E H G R F ? < R F Z D [ W K k F N N H Q K D ^ S C K S Y Q [ [ K T F V G H I V H V Z Q Q Q D I W S d K Z N ^ I N \ M Z F G Q O _ M Z N E Y ] S V P W U b M I R J T E J F U N ~!*" " !  ] H V W E f T S ? W R Z R P d P!!&~6 @ 6 &~!  h V J c X ? W ` L J G V P w! !~!~!  a S a Y a V M K U Z L q! "Q#~"o!7 } ^ Q U W Y C ] H ] 7 ? [ ^ C H L O P [ O Q I K H O K _ G L N > _ \ _ L [ [ V ~ ~!  ~ u I V C 8 Y C T D C N Z N K T M N D L : K : F L O S Q @ f X f D M _ E S [ Q P Q a Q M Q K B R K @ Q N L E Q R ^ I T A B I G Z O 3 ` ^ Z [ a a K L A D L M Z V A ^ ` S G U c ~"8$X#~!~ ~ N I X O L N 9 W A R F J P S W! ${. 6 .~$~!  _ L F V g N A O P ? G Q L I m ~ ~ q W M Q X Q F E \ G J Y f! ":#$"-!  ^ I U V M K P S W Z O B U Q R _ f < P O T C @ R Y ^ H L U G O _ [ M P W U V n ~!~" !S ~ _ G C Y \ W h J P W J J P T M L R R M ; 8 N K Z X D ` L R O V j ~ X b @ \ Q \ N W E L Q O I X a L M Q G @ K ] N \ H N K T X U P K M P C S Y B V X F ; I K L B L Q < N 9 g ~"Z$O$ !~ ~ b ` Y H N F Q J T ] E W V U W ~!~$~&~$d!~ ~ N H R T H a F Q X h P W X L I Y U S Y D W P J F E R Z : = n ~!~" !C ~ O U L K J F G P K U M J P F C @ E P b H K S Q J S < P T V J V < G M I _ Z T b ~!~")!~ ~ r W G D U S M X R X L R a ` K G O T h c : Y i J H S C V N V ~! ![!  w b W ~ ~ ~ N O V ] P 9 P f V F T M X T ? S H T ; T R ] @ L Y W O V L A I Y ^ Y H N Y Q S J f E R E _ ~!z"Q" !  g H G a @ H 9 F I P T B I Z W D @ x! !* ~ ~ S [ L L N L d X K M P W 5 Y N C E f N M T S Q H I H > 5 U l t ~!  ~ ~ [ G F V X Q S N I P Q C J c T : b Q Q _ J V Q W R Z U ; a K R R W @ Q S E ] S [ ~! !~"-!| ~ f I U Q T 9 W @ O A O S d J E H @ P H G M W V Y @ U O S P ~!~"X!~ ~ [ ~!v" !~ ~ I O G L B W O C J 8 > I G X E G ^ N Q F N I Y I I G ] L ` I K c P R t ~ v l f ? E < N G ` ~ ~ ~ m \ R ] C O N R E b ` F I R D U J R N d [ W F G I [ B M M 9 U I \ G Q W Y P N T \ o Z I Y X O A C P ^ ~ ~!  ~ j v W \ A N C J S D Q N c C J P K R F G B \ M G O N D @ N L I K [ O W ^ M M K W J [ O h ~" #&"~!C l S S D O @ W L Q M = [ H J Q K N R R G J P D J I ] R D U ~!~"F"  ~ }! "|$ "~!' ~ ? ; @ D Z Y ? L G N M X i J X Z L = H D P I C T N V S M M K D n ~!$!~!W ~ d J X H K W Q c ` [ W W S X Z V Q ^ W J W E H D V R J h H T L e E ` S U ? N R H X I H R C ; > R x ~ ~ ~ y G V Z U L d V e! !~" !% ~ ^ B F G N X H U : \ S I Z U M Q V K J N Q B J g \ H P S ] T n ; Y P \ P L ] R Y L H g ~!~# "|!  n L I M K N C [ Q b B K U K N @ X D I K W T ^ F Y G [ K M b! !-!  ~ ~! "~$5#"!5 m F E = T Q F D ^ F R U ~! !d!, ~ K ^ F O N Z ^ M Z 5 9 X S P V W ~!~#*"~!  ~ Q T U Y P [ Y E [ V T P J Q G M Z H ? L T L V X \ K \ Q Q ` e J P L H I D = S G E b R S ? H W ~!~".!~ ~ _ C V I A T Q ` ~" " !% y Y ? A J @ N M Y T E O F B R N N N I R G 7 Y ~ ~ ~ n ` @ H O 8 O T \ A J N H P Z P [ H |! !B!  ~ P K K T T : M O R I @ H N m ^ c O Q P R _ R K U = E W X > e k y f K [ ~!U" " !  \ P D N N K A I U B a ~" &c)4& "  ~ G N A D O O S S N M Z X W D }!1# #w"]!  ~ M E L i T F K [ W [ X i [ Q I K [ C C U I P \ ` B S K V h T Q [ b K N M J [ G T ] H F J K H k! "~$K# !  p W S Q J A ` f ~! !3 ~ ] Z W : J Z C J W A J @ J M A _ S O F Q E H p! !3!  ~ b ^ M Q M [ P L O 3 S T I V E K @ H ` n c d D R Q T Y M R S U P R K x!$!~!1 ~ S I H Y Q P X ; M Z L R = S V O f W \ ~ ~ ~ { V ? T U A H R [ G I W!!&(4 >F4 & !  a A 7 V W Y T X K U A D O R ~! "F# !~ ~ Y M S D R B V V Q Z ; G E @ I \ R Q B O M T D S W M M O Q c L B k I 6 Q X Q G P ^ N M C ` X b g! "|#~"L!  a C W D ` F O \ j ~ ~ f W @ H L > T S G R Z N H _ G X L M F 2 Q Z S ~! !~!~!  s X J M P E C < = B U D V J Y \ N @ B V D L O \ K R g K Q J I S j o"=&{* &~"6 ~ N h ] H U R U G [ Q M K A O R V ; R b h M ^ M M T K > T Q 9 U T m!k) > L~> )I![ n I Q N G G S W Y R L L X H g ~!R!V ~ r _ X P N K M [ R Q U H c = M O U O F ] P J D Y D U I T A L N Z ` O I 7 ^ b Q L A O N n ~ ~ o T Y ~!"!h!. ~ P J k J H O [ N A V ` W C M E b J h T V H E c \ E ? P M K I X Q W ^ e! !~!g ~ ^ R J N W P G L Y T E N K Z O N 9 C M ? P T V B F > Q Y F D R J b!)&~6 B~6|' !  J T = V Z ; Q L P O I N ; K S F P I \ ^ N Q \ K I C H ] = O G K f! &&4T><4 %~!  [ M R I C \ J I E G ` \ I Y P V ~ ~ s T N J C K K X ? M ] S P Y 5 O N U P Z D N K S I M a A ` I N M X L \ I S J c Y N W L f! "/"m!! ~ N G ~ ~ i V ] F ~ g < ] E C K T g Q U _ N K N W R U P H Q @ R N M R V H S Z D P M y ~ ~ ~ V S M C O I [ : N U H O ~ ~ t \ Z R W Y a P W E I @ G C V R E G Y!~* A~Q~A *a!~ y [ D E G T ^ ] Q [ T Q W N E R O L Z R E J J L Y O A V S W _ O P u" &5) & "  ~ [ Y K L = E K O K 5 ] S G T I a c I U A Y k t g Z T H R N [ U T P Q O ^ V W J E R B S Q [ E V U M O Y C J n v d K N T R R ~" $"$ "  ~ \ N F D U E G Q!  } = Z G L \ P X O ] O T T B J @ \ D Q P J X K B _ Y G 6 B F W b T a Z I Y W C D O Q S O F P l ~!(!Q ~ g X c Z Q G _ H @ b G L Q P S W \ k! ' 7 Aw6J&~!# W B V F E X U P < W T S N V F M T ` D P D 9 M [ Z B H K U L S P U [ ~! !k!  q @ R D ` ( ` J H O T P E ; Z o [ L P ^ S t ~! !? ~ k L Q ` g J A V F H P M Y U d J l ` h k M F U _ S P U W } ~ ~ ~ ^ V P T [ ~!~#x$ "$ ~ Y N ? J U V P I ~ T N e a u ~ r d L X N Q F F M S B g K O _ Q V ^ U @ W N U U [ O [ I : H S I M O V A S O I Y i! !~!~!  ~ [ l i Z P L ` X L K T M E 8 P < V ~"C' * &~"  ~ M Q V J 3 G K O R \ J S K = J D T Q H X M ] K V H O P R E ^ J M B U X d ` ` S V N M Q X R R R U J S S S U L Q Q F ? ^ m! !~" !6 z ^ Q O G O > ` f Y L L ^ B C K l ~!  ~ ~ Y T K Q Y Z x! " "R!R ~ Z Q P I y! !~!~!  q M A R J N H R E o F \ i ~! !R!  ~ I \ B N 9 J P N M Q G T Y I H Z M K Q U X P G T W O Z M U ] Q Z J W H g _ \ o ~!D!* ~ w ~! !  ~ c J [ \ > G T N Y C K O M Q ~!?!~!  ~ ^ W R O U @ L W > T K J O R Q b H B B Y E P E P O M 9 K W X \ R R A R M Y ] K U U K ` ^ [ ^ R J Y W P V P ` Z W ] R G V c ~!~!~!  ~ Q S K B = ] W M O L N C J S N ~!4!~!~ ~ l N A S B P ~!~#j$ "  ~ k X Q l ~! !  ~ j ^ R O U = Q I G B X F S _ ~!u!~!  q S W D ^ H I c T L N [ N P I W P D W I > _ @ g B L O [ R O ] G X E _ P S U a C z w ~ i { ~!~!~!  ~ ^ V K K d H J G ` \ O N Z M ` W X R F E V H D N T = Y K Q V O W N R Q H U E Y I B K C X A C g P \ Q X P X E J M C > X R A Q U N L K J L F P c h D H Y Q 0 G X ~ ~!  ~ ^ E [ W < [ R P O 3 ` J T C I C ~!:" !~ ~ a Y T U W L w!J#(#n!~ ~ V _ V ~!~" !  ~ B J M R V F e K D D Z N K ` z! !c!  q U S Y H P T C B V g a : S Q 5 X [ P A 4 > > A R I E B J \ H R A D J G O Z [ T U Y x ~ ~! !~!~!  ` N G a O R Y M A F E M J B L Q S N A B ? S O I _ L T D K H N H K O X R X U ^ k M T _ U ? [ P S Q X C N V N J ] K Q g K E F B H i G N U a K = F X Z I ^ H L S X L ` _ U r \ F A C a K B P G R ^ > P T m h ~! !  r Y c I E N R g ~!A!J ~ t Z N m! " "~!q ~ O [ R N S L B E P L C H Z B a ~ ~ p j @ > ` V W a R C j Z P k ^ D ; ; ? E M E T M G S ; P K G J \ G C Z U b X G Q J W r! !  ~ ~! !  ~ c T X O A D ] G V O E W U F N S P K F O 4 U @ O M L A O I > Z ] L ? D Z W E C P O E B C c @ S B [ W M X G V K Q J Y A U I U J F H T K O _ H Q H _ G ` X N S ^ T R i j ~ ~ r Z N N W F ? N W L I S k L A N e o k E W L X W D S ] S d ~ H ] ^ U a ~!p!~!  ~ M ^ H U C Y D N J U U T X X 3 H a C T K J n ~ ~ ~ K N t ~ ~ t _ N L Y @ M b D G O L i T G S E F b J > O L H = P L I X ~! !~!& ~ ~ l g C F Q K [ E Z ] C D D G L M \ W Q L T I C = T V M E O J M G R W R U ] Z U g e P I M W N B O ? Y N S J Q P U U a U L Z N C B S S N V \ H Z N H W S W J ` I U I M J c! "%"[!k ~ W W [ \ Y L E K I M Q J P M L N U d Y N ] U ; ] @ T M U O _ U I O t ~ ~ r f _ H L E L M \ N X K Q U ; N ^ C Z V @ H ] ~!}" !  ~ w ~!U!p ~ ` n [ S C ` M J H = I 6 ^ G S a R V i A L W @ T T e R H ~! ! !  x ] V 7 X [ Q P L R U U X G Q F I c N C W S F ? _ > N ^ F R P W S M Y L V S N V _ \ J N P H V I H ^ V C f J D T X = V X Z D 6 @ G L X K N Z V P ^ V [ C N O A M M M D E e ~"X%X& #U!  b < R X U ] [ ? _ L N N O Q K a ] E R Y K F O K f E E N J K K H f ^ a c X R N P S 9 R Y N P T X Z ? X M E R H V Q L i!""~#%"  ~ {!$" !~!  e ~ ~ ~ U V f U M 2 < J T [ ^ S N J D O L 1 W F X S A : R ~ ~ ~ b X O L [ C S \ Q J E D L R P J I I K J S H J T C Q 5 A U K U > [ K Q G O R F K Y > U M ] M = L c Q I X I Q L J Q G W ; F f d R K I E X T Z C ] n g = E Z h f C R M P b Z ~# ' '~$ !  Y F > 8 ^ X P X \ O @ E W R A X M C P > Y S X M J V S Q V Y M O V b o _ O R M W ^ P V @ L P E L a S A K A M F N O m ~!~# # "  ~ m ~!B!  ~ ~! !,!  ~ R M D H A G K B M K L R E I D ^ I O V R 7 O R L _ Y T I L [ X Q C L O R U D S c M T R I d S Z M \ M ^ P O X @ Y U N E 8 N N I L N E Y 8 I 8 X U @ \ b c Q T O ? > Y ] T A = H Y ] V ` I K V @ B R e ~!  ~ ~ T R B k R H W k P Z ~" % %H"~!  c J O > T U ` ~ ~ a T F W Q U U I V Q V W : R P \ P < Q L \ J \ e! !  ~ o H O S S N S D H A Y B Z K D @ ; @ P M P ~!w"!" !~!  ~ g k ~ ~ ~ ~!:!~!  ~ T h > C d F R M E Z K R Q I W 2 K P = I U T I U G L N A V ] S G W V J U J H W d H ` F U T Q R Y S K D O c > M G T I ^ U P Q X F J I C Z L P P B A N b [ T O ] P Z 9 W R ^ W 5 D J 6 H C M A K W `! !?!~!N ~ t i G S S R @ R F V {!~$ % "~!  a M T P R U ~! !, ~ t W N O U Y B Y Z ` > F H X L c J S E T P Z ~!\!u!  ~ N J Z \ H W S X ? S I V P I Q X M : = L ~!~"4!~!  y O I [ @ _ X ~! !! ~ q S W Q W Q N O = X Q R M Y } e S I W Q U Z M P H H U J P K Y [ N D T F Q E Z C V F J I T P R U ` N D Q ^ U K U V c V U N P R P d U _ L T I = D M M P R O U F M O T [ T [ ? Q E C X O Y F F C R v ~!g" " !l ~ g P N J I J ^ R P P ~!~$#%9#@!) u V P G U f! !~" !B ~ _ P N = U C c L E R S C S U J R P _ H T ] ~!,![!  ~ Q Z b < S L Y R T = J ? W R B c H E I f }! !\!  y O [ K P Q E K k ~ ~ z n T M R T S T X E X T R F ~!  ~ ~ S L M K L N H j Q < V V \ B b l T F a D F X C B E [ P _ K K K Q M H ` P H M d S V U S R S C ? T G W Q ] O N E S X C P U S a J < j ~ ~ ~ g R I J [ @ W c N M v ~! !~" !e ~ k a H R V ? = E A H S l! "~#w"  ~ V O U J L V ~!~!~!  ~ X 7 D P M W S U Q T V @ V H V R F O I V V j ~ ~ ~ c J G Q O K V S U R O K O I ] ; L A D M I ] { ~ ~ T T O V T N U I G U ` G l K V I Q U L F Q P D V y! !q!~!  j Y < M @ J R C < P U d L S T O ] O B D I V [ T E M K H C Q H W G E R S ; N N [ G B H c N J V D D Q S ; N R M N M Q [ Z c S N G h! !~!w ~ \ N V G G W F J f ~!j!~!7!8!  z d T C S ; U R Y S G T J {! !;!  t a \ ? V ^ \ L ~ ~ ~ ^ [ ^ W B > l F S S W \ Y M K 9 X W P W ^ F J _ j 5 Z L ? O W a S G X T I V Y L 9 T U H ; P S K < C [ I G N O ] Y \ S K R W _ p k Z N S = [ O Q V S @ j ~!~!~!  m n ; J W Q U Y R ? F Z R T L Q R N K R X I W a R W O J T X Q Z L C = P L ] D G < O U ? b S W V Q H S I V g R W M a > Q J M > < }!1":"6!  ~ I R Q ? K P T r!""N"U!^ ~ b a S G E P O R O B C D R Z ] } y ^ \ L A M R X ^ [ b b S V H I Y Z W K F U E Q R I A E P M C O Z H C X h Y N S 4 @ 8 J F > V B a U ? ` O Y M J T 8 P E R a Q J Y F L D M J E T V f ~! !  ~ T F P X j c d S ` C X x ~!  ~ X M O G F H a T U W T S ^ c P I I @ J O ` T G ] C 7 C H R O D ] Y T H K M Z K H U N X L U K V D G T ] S ` Q X Q Y J K P \ J R a l! !~!~!  T [ N P U [ L V s! " " !  f R J S L W > R Y E D ` > Q C l ~ ~ ~ ~ O S T J > P ] F E P D ^ U S _ X U N S P L M G P P B K ? D P \ S \ V E a S J V ^ M Q R \ N P Q H v ~ ~ ~ G : F W Y X L K N G G T ? \ [ K \ 9 ~!L"~# !~ ~ N Z \ ~ ~ ~ { J K M N \ v K O Z X K U I Y L H Q P H K L V S H Z F D ; O D H R ` K Y L R @ J S Q ` U T W b M X Z Y D K ^ L M @ L J J F T W J T b K J : X J J ^ y ~ ~ | S U 6 F M A E > X ~! !  ~ V L R S Q P L O b 9 N I K B ] ~!X"%" !  s e Z T N U > T U R O E S N _ ^ Q J C [ J I Q W N R 9 M N F \ K E S M R N M J I V [ a L O L O S! " " !  k I R W Z V N V P S [ U D R R T ` c ~!w#~#~"  ~ [ E ~! !~!x ~ q X d E G V c L M _ R I T Z ` [ U > V V U K L \ ^ _ O V N Q G A G ? F ] L N R A P E M Z W Z J N G Q @ _ G J D F D E ^ ; J ] C M d h T V Z @ B I I e Q R G N G E K V ] V W [ | d ] [ D G ; L N K R Q ` R N ` X _! "V$B#/!N ~ N R Q W R T N B U O P \ F E e Q M e K ^ U P \ T Z F e Q [ M O U k Q N N Y E V I B I R P S O W!{"~# !~ ~ V K R T M L L V G N M N N E B E E q! "'"}!Q ~ Z M ^! !~!a ~ j F Y [ Q P Y E A G G Q K Q B N X V < H G J O Q D K N P Z J C M b I X ^ E Z @ D G R P Q B R _ L W D R W P 4 6 h I U h D J L \ ] Y P U N \ L I [ : F Z V J O T S E S H ? O H Q g J J S H Q N W X H e 8 T V X Q U ~" #~"~!= p P L G M P [ N > W X [ I Q X d J R N Q W T J Q X A @ \ X U F ] X C P L H W H J @ W R P C S \ V