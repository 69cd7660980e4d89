SIMPLE  =                    T                                                  BITPIX  =                   16                                                  NAXIS   =                    2                                                  NAXIS1  =                   96                                                  NAXIS2  =                   72                                                  EXPTIME =                   60                                                  DATE-OBS= '2027-01-06T21:05:25'                                                 END                                                                                                                                                                                                                                                                                                                                                                                                                                                                                                                                                                                                                                                                                                                                                                                                                                                                                                                                                                                                                                                                                                                                                                                                                                                                                                                                                                                                                                                                                                                                                                                                                                                                                                                                                                                                                                                                                                                                                                                                                                                                                                                                                                                                                                                                                                                                                                                                              Z I L S F ; X ? O ` Q Q V K \ P Z R I L Y U M E G M = P T = B 8 Y G ] D T M ] P S L O X _ T G ` T Y D U E R U N @ M G K B = M L P V M U K D \ R M ] N L K R ` R S @ E Q Y A c I U P Y O Z F L G D L H A H L T P Q J F P O P T W L L X Y M > R @ M Y W R \ ? Q L K I R _ S O ] K R g K J : P J P J W D 9 O Y J V L S 7 F H O h R K g X R W \ @ R ? F U G G N f O L G M 1 T S T J M O [ Q Z J E G V Q @ M R [ D k \ O G D J R F d : a M K ^ T J J @ W U Z ^ I ? [ M Z ` L c V F H W Z I K A N ` S J > K Z I * F R R P @ J S I U U J ; N ? F E J K P H I [ M L J 1 S I L X K J Q ^ O J \ R K W M [ I V [ P g R Q O I U L F @ K L H ^ [ J C X U > ? D A K F b S R P N W X F \ O < f B C 9 S ` B ] V E R I J J T P X ? @ < = J G Y ` L L J I R > U Y N X H \ S O H L Z H I R W 9 N P ? A O R O I M H O C I D R M ] [ U ] V g R e H ] D C > Y S F U ] Q l G O P Q ^ D V C R S _ X a L L H [ 9 _ U M Z F K O Q U Y L ? J N C D P F Q K H R > S U O O R ] S R B R F D S N Q A K C N P E ^ V C K R W \ K ^ W G Q K a N ^ T W F F Q V U Q T R O S [ ? N O G F O B N Q ^ a R V R f P D I G R C H T ? P P T ? C V S V I J U > Z T M T R \ ` W L I C _ Q Q ] P V H S T M I D P Y N N \ E ] S R K X [ W O L > M Y U V \ X S M ] Q 6 H P J L J W V Y S ? K V X O L X F R J A K L ` D B _ > Y L X A 9 M X W ` @ K ? J Q M H @ Q 7 E N T P L H Y a Y a C R F 9 N D J [ Y ` 3 > A N I Y ] T E U b O R S V E ^ U N L N M L ` U F L K H M B Y E B K C I R X L G G N X T > O g N D L J U ^ J @ R : W Q L Q M F Q S P C M D D X U L Y S S Z W I = K [ S F : O ? ] L _ M _ C S F L K L V A Q _ C B L T Y S Z S W S c C G V B E X W X M G A ? H X K c a \ P M \ P O X V Q 6 [ Q K [ I R P g H K S D Q a n D X P Z N T F < M \ ; J R O S Y N D W R 9 T Z H Y M c Z > R R Q d I T K J G \ @ N N I e N S R [ X ] 3 A Y T V Q C W < ` N a I R B a L a F Y ` D H K _ P V W P G e D P Y Q C Q P U B R C U c R K O X G P Y < X 7 T F D P B I _ A H [ > S j 9 T I M ? E h T Y Z X J \ h j U 7 [ C P P H X R V D I L Q M X M Y G V P P S ? 4 c X X N W [ I @ E T O T e T ^ ` R X I : V R L J R X Z B T W ? K ] X [ V M V R R L F Q I ? R S J ` Y I D W P M : K R i \ d ^ F R ] U ~! ! ! !  ~ s e [ K H N E S Z N Q L O I K Y G c P C K A V E F M R L S W H H R X C j f d f c T O T Y P M B G I S T m V ? O K P O S A D Q Q J C \ J W Q > N L X C H R K U R J C U G z K N F U x! !f"2# #3# "9!L!  ~ H A H T T P O M J U X F Q X F = d K V O G D X M O T X _ _ Z a ~! ! !D! !  ~ m j R G T N \ M Q A k V J R E L ` B M \ N _ G P J C M P P D S B : X L R < O T 9 F E B ` R O a ~!b# % ' '~' % # !Y ~ u p N B d ? S R W V T Y X Y I U Z ; F K U ; R Y L I R M S ~! !~"~#~$K#~"~!~!  ~ X H P X N V O G M W R [ H H H N _ M U A U I S F R \ \ D R V V V I A F R C L M < ` V U V ~! " #~&])^*~(~&L#~!~!  ~ M J < L n K d N F C X \ I T Y T N [ d \ N ] 5 0 P N Q z ~!~#^&1(|* (Z& #l!~ ~ } R F ] U V S S G W Q F D K X V ^ I L I 8 Q C G j F R [ Z [ K O D I I L ^ P T M U ] J X u ~!z# % ' '~&~% "~!M ~ ~ Q Q K J J U L O S S S P ] W E F R Z I C ] X P T Z T Q r! " $~'~+~,l+u( $~"G!  ~ R O K B M G N E ] W F D O C O ] O e ~ ~ W l n M M X ^ G F \ 5 T V V N ; Z R G D X N X d n ~!p"O# #R# ".!e!  y _ U U W ] O E j W N Q S O [ B U I ` V P D B F Z H M I U b! !~#~&>(s* (Y&6#c!~ ~ z f I G C V G \ M V X F S V V N m t ~!,!C!y!G!  ~ r N _ Z D < G V L ; Z L P S D @ E D C N S _ ~ ~! ! !  ~ ~ ~ \ X V A N R G Z Y Y T X F N D P J C J P S ^ S Q O Q U M [ _ |! !~"~#~$O#~"~!~!  u T A G L Q T P ? P = K B ^ P X M ~! " #K$~%-$~#3" !  ~ i B E V O D ; E S = f R N K U W L F T S H X f ` p b Y X O a U E K K U Y T < W b F Q ? J Q Z O Q ? H E W K J H I R S ` | ~! !%!5!)!  ~ x G Y H 5 @ E J O Z J Y [ G I \ f ~ ~"/$((4+ +~+ ( $`" !  ~ X g A K M O H L U F R T K ; C b E L O G Q @ B L Q I G O J I R O L C M ^ B W F U > X Y R U B R d B J ` K ^ V H P [ \ Q o p c ` u a Q E U Q Q Z G U Y 5 R \ K ? R B K ^ ~!,"~%~*'.~0~.~*/&&"~!H ~ Z R L ^ W ] W K 9 S ^ N ? J ^ B T > G I W E F M ] O P > G S Q P > \ R L P ] _ O a T \ [ F K U b E H M P Y I @ G R M > B J ] N N Y < H P Z Z : V F T d I J N A R F \ U m! " $~( + ,~+ '~$~" !  x A Z V R S ] c P G L d X U X Q W Z \ M S @ Y E ^ G ^ W P E K Q ? M P D D R J L > X I ^ R @ L F V O O J @ V I U ` P ? R K Q Z Z R N I Y ^ ` R Z F O > T O N T P X V _ I _ x! " #p$~%8$~#y" !  ~ L J ] 5 J W < S S B L K L K S Z F F W ^ > K O C I L K I 5 U R J W R K R D J J > ] : \ K H O \ ? M U Q L X ^ S T ^ M C I O E Y U g R A f ; ] d M F Z F S X Y O H \ G P J L q ~ ~! !@!f!F!  ~ ~ c a U Z V M B Q Z \ S H K D P L L N H Y T Q T H @ Y W I J N q L H ? F L \ L P E V b I H J N B W < _ U H G M _ F ? U = K W Q Q R O N 8 X H Z V I _ V M P D W B X M ; H P O @ N ^ _ p q \ t b U X a E X L 9 D I G b X L S J Z J = J F A C X S A Z V H J W 9 O T U ^ @ \ W J ; L D P U L N K G F W J a I ` A M @ R \ C V ] J C ` M V U T ; E E : = P L S g E G Q D H K Q U U \ f W C a q b T 8 Z I P Q Z X L B X g S I L I < [ I O V Y Z H G ] H T R d M H J V ^ Q K [ @ P ` N K : = C V P ; ^ N ` J ? W L Y ] M Y V W d N N _ W @ D G 1 ^ H V K L T N C M S E L ; H G Q M ` U W [ \ Y 5 Q 6 F _ K O Q ^ F F H > D Y N [ M P \ ^ @ K K S W X J P E P D F ; U V Q X F S Z J S W \ R H D F J E K L Y ] V @ i T = H U N \ _ Y K B S [ H R S [ W D \ W X K W U U W C M P K M [ L F Q V N d U S I G E I T 2 K f G _ M P B J H ^ ` F > ] T Q R R E J H _ P _ L c ^ M ] [ F _ K Y 9 Q N H ? J ? R \ I F K R R V Q K I T H K P Q M H M b N S P e S G S O G = N E Q O S Q F D E Z P I X > R H M R O B W B W L R N M U A @ T I F K E A M \ ^ \ M [ M B G Q > f V @ Y B L P Z J K T C L Z P E X C A W U W G Q P P [ R T K O J D L ; U _ Q Q @ P J Z Y T _ < Q G V M E H G Q e N U M T S V V P G R ] T g < F ` X [ G O U P I C W N L B N Y D N E L V I E R U H \ H Q M W 7 D J _ ^ K S ? Q I U P i N A O L U M S L H ? I S N I P < T U U O E N O T T 6 L K S @ K M a H @ B V j N \ O _ = B W B L R M U E I ^ > 5 J O ^ W U J G P K K B S ] J k Z N ^ \ O 7 N W N A G N > Q _ E X V _ E Q ^ \ [ Q X X T c [ D V F S N W S T T H B ] K Q L Q Z ^ K a W a F Y M O V _ K = Q S Q Y O _ S f M \ S R K I V K = D ? C ? R M ? H P T G J W ? T ; R A Q J P K E X E J X Y V B Q b ? Y J Y N F F K G C W V g Q F V H F O H P V X V [ L Q [ O W I @ M e H X ] O ] ] P U W B W Z a L R = Z G J ` Z S F E D ; T R = T Q K R M @ R ] U I S J 7 I L R R d Z S V b O L F G R N V V S S @ N T B W P R P J = Q M Y Y N Q D Y W C F > J N Y F Q L M O B U S R E \ = Z Q C E Q O G 6 Q I S Y F [ R < \ > P [ M Z N R T R I Q P F Y ^ B V \ C H J V F R b P L V \ P 8 S K M W D I _ Z N ` @ P j ? H R A D U S J R V ] P d N L J M Y N Q O C X O N N L ] S i T Y I P E [ H M J I R D N I I D ` P W Y R O C N G V I C D R V L L k H F > Z ; V b T Q U ] F C N ] G V X R : U 1 ] D [ K I H I N N H S K F C a W N O ; U R M S J Q f U Q T L a ` F ` K \ F K F ; I M W U O T O R U E Q Q O : _ 4 V H L T @ L F 5 T O 9 N M ` N D J @ R C 9 X T S V b G - @ F D S I X X A h R H Z c X ] L A Q X I V G F ? Y I U J I : U V R K < c X U N K W O U W S ^ Q F F V N W ] O V L J S W S Z ; G _ T U N B C K A ] W M R F I Y J ] R E M H L c ` K > Q Y ] 8 : J ] Z R N L Q K b Y _ F ^ O Q I W 3 P ] R R O Q U P O R Q V M R K ? P A K Y T T N @ Q F K @ I K E E M S W U Q = N Y E d P F X M O ] = J T V O X E F a M K C T S 7 I Y R N G L X G L M D E \ V B R C W P E Q [ E b b P P N U [ T I @ Q K @ C V V ? \ V L M R R 9 E \ O S K V B T L K P N P G L < K K 7 Q W S ` _ a Q B N L R N S W = W N P A A O = X S ? [ N > Q Y S G R U R V G O L L ? a N ^ S R D Y T M N I R b T R G K Z V M E U K ? R N ] E M D N O ` a J I E N H P L T M ^ e D Z ^ M J F 7 Q S Q : S X Q M R N J D W V F V A D S Y M U Y c T [ W H = H U 8 J J P O a M \ Z S Y B F J S U B G @ M Q 8 O = Q T Y T M T O Z S N H L V M E F J G P S W P d U M Q @ M L V H Q S I F M S C 2 P V Q J < Q L Z P = K H Y U ^ F M W R L T T R L P S Y G _ K Q J E O T _ V V T W N N P W X [ ] U ? 7 T M H X P O M ] O N J @ e B M ] I ] Y \ [ d ] ] H M J > E O E H T L R Q X T Q I _ I N E P P W V F R U V F @ h B N Y [ c Q ? X J V S T I ^ D ] \ S = _ Q O k H G E I W X T D W > p \ C ] N P a 6 K V f [ Q I Q P M X K _ B ? = X \ t ~ ~! ! !  ~ ~ a ] f \ W K V _ E R O T Q ` M T K R J c Q Q U J M M O K W ^ _ M K Z ] X V Q F R \ O D L S H S J O U J S I F T f T F O T N \ b n J K [ W S K M T J A ; @ P T L C E ? K R [ B q ~! "/#~% %_%8#~"H!4 ~ _ Q Q B O K K K L N U M R H N R D S S A M J C N N E R = V U H V Y = M \ I = L L b W K A R [ \ J E Z ` E Q M V U N R B P e Z Q [ G M Q W C [ U C F L > _ I A B O F E P O ~!~#~(p.z4~7c5 .m( #~!~ ~ \ \ G H E C B Y T G W O R K I f ] [ N M a I b H K L ^ S W H P N P O R N ` ] E T Q b I a R ] K P ^ K S S Z F U R _ W ] M _ L ^ T [ S U P M F J E 3 J I E J ] ? Q T I ~! #@(~3eB~Q X Q~C 30) #.!' ~ ` J W S X S W L D [ G H L S = j N A D ` R ; ? G X E N K S X T N U Q \ ^ ~ ~ ~ ~!  ~ ~ y Z V K 9 K R X K H F c Q E ? K P M @ N P W X S S O G N N O P G X U G N N M ~!c$>+o: OBb~j~a^N~:=+~$D!y ~ N B L a K M Z Y O 4 T O U Y V M Q P O Q X [ M W L W H T P T \ K H O k ~! !~"H"~"G!~!) ~ s \ X ? L Z b P J P F O @ R Q \ Q F D W L I P V R \ R d [ J O E X M > S b ~! #;(~3~B~Q W~Q~C 3;(~#a!' | [ R K K H L M Z I Q N \ J U E I [ V [ H Z Q \ L Q L = P K K M X C j ~!#"L#~% %~%T#~"+!! ~ q E T O D E W T O O P G M T Z L L U O N _ K K N E \ P \ @ B E Q R N I G ` ~!~$ ([/ 5$7+5 .k(B#~!~ ~ e K R ` ? a I T @ < I V W A > f G W N K c T @ I Q S V Y M M A X O Y ` ~!t# %)' '~&~% # !~ ~ p h X = L 8 G N Y h ? R U S H P O J e h [ m ` j T \ T J N ? H e E V H E D g ~!+" #~%\%~$~#~" !@ ~ k H Z X E O Z M G O U M Q @ ] F P Y 6 C 1 b ^ Q = 3 W T T Z _ Y = M R Z ~!-"(#y%N%~%J#~"0!  ~ c u \ W Q N U W M S E O [ M H R h t ~ ~ ~ ~ ~ y h Z f = U G T L H M [ ^ c Z H ` ~ ~! ! !  ~ ~ o [ E M Q J S _ [ 9 E G : 8 I C C E N H F G Y O [ K \ Z U S M M R H ] K ^ H o ~! !~"_"~"s!~!% ~ i a T ] A V U r W M e C G U N X Y y ~! !M!~!B!  ~ ~ R H ] U Z : N N T < ] K P Y E E f k e \ E E n [ O B G L G T O ^ _ [ Z [ W Y M d N > Y > T R ; H ; T N I O ` P C K ] T W P g } ~ ~ ~ ~ ~ ~ \ P U 3 P ] C J G P J P O ] Q c \ ] ~! !.!~" !~!8 ~ ~ c R Z > 3 S J W U Q H R F V L Z c ? ] U F a L ] R U Z F _ d I B G L N F ` F R U ] \ R b K ? M R O H J I H V O D T X Y U K K ] J m _ S \ N R Q [ Z M > Q I W n C G ; W J Z R f ~ ~! !d!K!f!  ~ | ` T S M N b Y O N O N Q Y H W Q K L < ^ U O = c Z P g N M @ 8 N L @ T I _ P ? [ M F [ N K T M T M _ M R ? 8 R [ Z P O P N G F K D = S ` Y \ @ Z G > P G R H @ R H R M R T Q Y V r ~ ~ ~ ~ ~ f N H K \ C @ J H ` E S V 9 E R B Z U S N H L N F M W R K J Z H Z F U I F H T A K K J G F W H _ U V ; W N E I V Z O @ U M K O ^ E _ d O 7 S V O [ 9 U G T I W H [ S M O ? e K M a Q P Y d j ` ` ` P N A D R T H Z @ M O T H K E S I S Q R L W N H S = Y Y Q P G U d L O K H Q H O R E = ^ N V P N L b ` L G U U 1 U P a M [ 9 W W I F ^ A ; L @ L \ ^ \ K ^ C T U X ` I I 6 E E Y : 7 G R Q T M ; Y V N d Q ] k H Q L c B X O R Q U A g i S V M Y Q P U V M U T F B H b I J N M W K [ L H K Y B P P L B Y ? V b Y V M R W F F P Q L D = X M @ A L ^ N V Q \ S I O R 7 Q R L W T H B V Q N ; A V P D S P S T ^ R g V G P O X F H E I R Q N K O < J Q V P N E C O X C H 8 I 8 M O O M P _ W J T U = W P L I K S M V L ^ M W K I S G E H [ Y H H < H Q Y P V F H O X E T T \ R G L Q W P M E U K N Z K V J L R K E f R L ? V X X G Z Q Q X A \ ? ` F T [ J J P ` M ? G N G T Z ` R E M _ ^ F W H X C J 6 ] _ L O e ? ] Q D \ R F ` A J @ \ K P \ R ? A Q M S K J M T Y R O T O J V T R E X M L Z ^ M X I S ^ : M G W ] O O E R i F T a G K K S L T O V T F E N _ ^ P ? L U K ? L C Z N T I T T O ^ F M _ S [ F Q F J H D R _ < G T ` O ? E G Q K K = K Y K : P X M J L T A Z E h V A B @ O O X U S Q E Q C \ G G R R T P R R P Q D B J > H I V ] J ? J O X @ E R P Q N L U Q P N J L ? S T M V I M a L U S Z C Q S G L L ? V N Z O H R P L O J F ] : Q : L K J T M P Q E E S M O X H U O ] U O H W W U \ = J P I O Y Z Y G ] ^ Z M N Q X Y R 6 [ H ] i P B M P ^ F V M ^ ^ [ I N I G @ P V B T L Q H ; S S G O B R Y O U \ P W Q V Z H O J I K A F n I B A _ T G V Q T D F K > L M I G O C G G G ; W Q W Y @ J M O U U O V ] F E ] ^ H H H P O H Z K ] @ ] K P E P B P T O L Y X b A N W d O D S Y R [ Y Q J W B S W U M I ] D D V P = Z I U H G X \ [ T ] Q 9 M R N Z H F ] ^ Q F M E F _ W K R H _ K O @ U \ T Y O Q S G S G c X J O g f H k Y M L F J K L U G O T F C ^ Z N J G M W Z V K S X G Q X \ H L Q V F F D b U D F Z 7 J ] P ] \ Q U ` G Q O P B Q U L P J L O H S \ P G Y ` K d Y F J [ U U S M O U Y Q O P Q U G P T Z S N W O b F ^ C S V [ X U 9 A E ; P E 6 H Q J B ^ @ S O A A @ I O @ M I ] ; [ ] Y S D R M O W P X E H : 4 G J Q J N Q G V @ G J C M @ O = F g X L O B B ; K S P T P X H ] 7 H Y J R D [ B > G Q K ` S K c Q N a L T C B F Z M Q Z R K ] R K V P M [ L O E I E A _ M b H X X S M V M I N G Y T ] < J H S N < K Q @ C O Z ` P J J R F O J R T K T F G D Q f H W Z G Z > D O G Y U U L J Y C L W I @ F I W P A F U R N M J [ T a [ H [ Q B I \ T O e B A L R W N M L R T T b E [ O D B R S L H d J R E B ] H E R P M \ R V ] V K V H U Q K O F \ D L H B h L R P N B W C ^ H Q M I N b M I P h W L U 4 ] V E h F W M N R K \ H Q S E S E A S T = G R J G Q Y O C @ O P [ J P G O T R M W P _ ? Q L W M P : O A Y L U R ^ Z V J A M N Q K X Y O [ N a E G L O ] M I L M U P I A J R I S H I Y X I 7 M J H B \ R a P C O Y [ c 9 R P B S 4 9 C F I I [ Z X d N A X J R F P B Y > P L Y Q W L d L ? L I D U P ^ I [ Y [ S F Q Q V I K O T T M O P H Q H B M J T [ 3 C Q [ I G g F Q V L P T V @ V G F @ S R V U O S D I Y P P O U P G U P ` R ? D Y L O C J G @ I a P P ? R J _ R P P J Y N U K _ N I F K b M O O J S U N T B K S > K A N D K K b P b R C L Z Q G A A W I G Y N O S e M Y U N R G L G P H U = S S C O V K F M K W K Q L Y R M O K M > O W X D U O F \ M M D P W e Q W D _ S C E G Z N O ^ Q F Q K Q M Q O e W C I Q S N F Z V G H Y T c Q M E Y I P Z I S _ L M ^ Q I X O i K M f L C N B V D Q Y O K Y R X > E S W H N J _ ? K P W Q > P P L C O U : L W n I T S R F O C ? L Q 4 L L Z J P Y O _ [ H C N Q T D G 8 P V R [ [ T N C V ] E F Q ` S A T Q N Z Y Z W E X F V U V d J \ V D J B Z ? M D D M E d H S R O D Q S N S R K V Z J Q G K N S Y S P Y K X N K O O C O O M W Z = H a U Y B Z K T J M C S N [ [ H _ Q Z B P I ? ^ J I L Y ^ L Q ? E W F Y C V H N [ N R ^ K C Y ] J H J T G E ^ D C L R V Z F A U R ] M _ c N