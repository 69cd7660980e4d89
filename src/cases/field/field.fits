SIMPLE  =                    T                                                  BITPIX  =                   16                                                  NAXIS   =                    2                                                  NAXIS1  =                  200                                                  NAXIS2  =                   72                                                  EXPTIME =                   60                                                  DATE-OBS= '2027-01-06T21:00:00'                                                 END                                                                                                                                                                                                                                                                                                                                                                                                                                                                                                                                                                                                                                                                                                                                                                                                                                                                                                                                                                                                                                                                                                                                                                                                                                                                                                                                                                                                                                                                                                                                                                                                                                                                                                                                                                                                                                                                                                                                                                                                                                                                                                                                                                                                                                                                                                                                                                                                              G N C K H G V J \ G G E R M ] V P H 0 D < M A H K S H U L X L N ^ O P \ I X E R Y : S E R I H M X Y L F I [ Y W J G T Q U 8 H _ G R Y S V b a U M E i V Q D P K S M L V R M M e V 5 P F I P H Q S S N O J < B P G P M M G E Q S T J P M E L D J S L a ` M > @ I \ L [ S m S D Q < G F Y V G V T Q O \ Y L ; S @ L ? P V O T H ^ R X F U \ M G Y E _ Q 7 ] T \ O S L B S K [ M Q 9 L R > P _ ] P e \ O K j S R A ^ B R L P J \ L G ? 7 T d J ? K 7 M S Y D : S 8 N F V > P R Q S Q E J 9 X Y = U M N T _ U ^ [ ] < : L E \ P F M X V E \ P B 6 G P = a B J F T L E E O I @ \ W J J L K H W R c K M B H T ; G ^ W S I L g Q U N X I F B N U L U E J G T M P J Z N ` Y M X K i P C ? b [ R a N J c V Y N ` I D L _ D \ E \ I V W Z Y H H S K d \ I > J T V \ K K M U ` Q U V Q N X C F I A K L K F D W L L Y @ E N K B X > = M g f > N Q Y 8 L Q V J P U V R G G K W H H M H 9 ? W f C A S H I O G N c P ; G F O p S W A V F T J R T N Q R Y L D @ J : ] W a \ C X @ K V E 9 N B B [ K O U C U F E V I F V K ? Q S C E H M N A Y J [ R U Q M A ] _ G ^ J Y C < S I T a _ S M U E V Z S E P D H Q T Q K O H I P U d = V H R V F ] E O ? C A Q K d \ F P H A V Z O H ^ I Q P Q O Y F O H ` M G Y ` W P O K P S P H M O C Z K D ` k M [ H W I @ F M > R ? @ G N R Q U J V I U G P L L P P N e ? > c O X R R C \ E \ D N X L A X L P R F X R T N D P B J M D 8 K G \ V 6 V D U Q K Y M 9 S c F P [ U Z N E ] [ L d ` F R S U B X E T F T J b G I K < h V O U F M H E 5 C D P T Q Q P E ; J L H F P ] P Y d @ V J T V W M L ; V F E O N P E P W O @ C g [ R P R M R S < _ X [ Q Q H W f S B I X [ R P Q @ P P V = U I K M L H > Q W ^ N P V A \ M I U H = M _ S G X E ^ I L X A J E _ J \ Y M L V J S O R B d X W L W a G < O G T V S D ; N D M _ E Y R ` _ N U C L ^ J V F S J K \ 8 G A I U D 4 c S Y _ M P W C K ] = B M R V Z ; b Q O ? S a G O H R N N H h T O 4 U G V L V N U Q F G S ? = ] G R W H X O O \ G L K @ O e N < H Y ` N > d P ` R N Q P N R ^ M Y T S H ^ E J W T > F Q ? @ E T [ S M S M S ] Y L T F [ O Y A Q W D S a < N I W * F L S P [ L D V R W T L A P ^ K h Z O V b E \ H a Z > T M \ L G \ N 5 E J P A P J S B I W Y V F N W B I P D P a O O K L P I R U J V L P S V M ^ U @ C L K Y X L G U K J G S O R V S : d F c P R O K Z V \ G I ` P O D V K \ ? P B O Z T J S Z G M Q Y D h K W I C N V P G U ] S K Y [ B I K \ H [ T X J C A J Y b I 7 F X g X C ^ I N C W R I B c M L ] Q O [ U ^ H O E Q R R K A ? K G _ U C ] T C B Z V U D R O K W M V A K I ^ I H N T R Q \ ? J ^ K P ? ] ? Q Y E = O F P S @ J J J A R = S ] T S A U ^ @ V < E a g U T N X M D W R Z P R K L J O M ^ N X U U ? R P F U U S Q P 7 U B G a W ` H L Y E L P [ Y [ J R W H K J X T E G H G Z T P J D I ] M P J O L ; 6 \ L N P [ S @ [ N P V H L S N X P b R E Y U B C T Q > U U \ Q K Q Q 6 [ 6 M G W Z b O = T R b X ^ U O a R N K G U h Y R N ` B M Z C B X D W N V A J U ; L W * U N Y m Q F Y A R ? T ] d F V E E _ X ; L [ M Q E J _ ^ P K N O E ] N I P Q C F H B Q A 7 P Y V b T E C \ S O S P A F ^ ? T H I A ] < G > O L V R Z I k A P R V M R Z T ? T Z W O ^ T Z H Y L R [ M F N F V H [ P D b d \ 6 ; 8 W O W L A N S M X C K T O J F Z N F Z R U U U Q I L i T ? R S Q A [ S Y W B Q S O R K O O [ O K W M a O K T P R _ H Q 3 _ @ N W I S M O U C Z W P Z I I F J K O ] M E M M V T a N H V X Q > R C P M O = W M X V T T K J Y Y H V Q D Z > _ Y J A G H H O J U U X L V Z Y 3 N C E K R Q \ B I E \ G @ A H W P U ^ A T O T [ I Q Y K > M P \ _ S ] F D F K V I X L A F C P R ] O U F Q K @ R B M W C a _ A I O ^ N I K N L Z [ S H I F K H \ O @ W [ O P ] F Y H U Q O J Q G D > < b S e R W K I e I @ P ` I U [ T H F D M P W X C H S Y ; \ Q N D T f N P M B O U Q I [ O R K G Q G O V M V [ S D U ? D K W P R N J P c A G U E R W J R N [ T \ R S R b b M F G M E Q g S d Q J O _ _ Z T K C X N S e Z I J T Z @ J b M Q J A N R Q [ ] F C [ ] L [ S P R M M N A U R G B X F V Q J E D M _ _ L O V < S D N O j O \ T M J L Z G L M A ] L L \ > R N : K H B I I G F I > H J A C F M Y M M R P O C T M B R _ T K J @ Z G J L L L ] [ N N I H C ? Q S ? K M Y B J [ P I E = O Y U P K V W S Y R [ T G L d = I ] S ` P P I ? R Y G L P I b = X J [ M ` Q B D Z D S O C O E P W P @ M W Q K L F A P T S ] N M H 9 H Y P O I Q L D N T > T O W S J _ U Q V L Z N _ ; B S D H T K I N E B L e T R 8 X W ; W ` @ E V Z > \ V [ _ L B W O N U U k c J J F K S R H < P R Z Z I T = E T A T X M H R j V W H H R B Q T [ L W W W X 7 J S U X b X P L O P ? O C V M F ^ B E V Q Y P F Z H O X M U > < [ W P I H ` ` X N V Q R A N N O ` T U D M S F S Z F G V Q [ I W N L T R : O H O L A S P A ` Y O G E T E K = ^ J P G 8 Q Q K Q G V P H N G X > S G H E G T F V S F Q J ^ a V W b T 5 O Q X \ ? \ U F R e ^ B n < Q H U W L N J B \ D C K [ ] X M G I O H ^ w ~!  ~ m ` O Z K J S G D ^ X S B A D M E W H R M C M E V X S R @ Y T V C S T G F Y G P R @ U O ^ \ M g J E S W N E Z F Q M J V P [ R E I M n Z M T R ` @ U N @ S \ L U P K Q \ 6 G N H N 8 M N T O H N D P ` Z N < X D H C ] N P T O Q ` R N H G Q O ? L S P S I = F P ^ [ U J _ M V a \ X d O > Y H Z R T Y Q D C s Y I X L G P W F B Y D H X J F V O T S N P @ J M J W > B C A H W M U L X M M T T T ` S Y ~!~#t$~#X!~ ~ k K [ C d _ ` Q Q P N U ? X S L X N : S U U I N S \ W d Z C P _ J Z P Q _ K J C F U H X ] H < I ; Q c C I ? P U p i Q O R V Q D > P Y V S M a H V C O O L S S L e H 7 [ N J W Z W T U Z Z K \ N H M \ C G P i = a N O P @ M L \ G \ S I L Y Z @ M P Y F K S < ; R N S d {! !0!  ~ j n ` H B O K O _ b F L ] O V D W ^ I W O G M L Q X L ] T a R < U L = Q T O O K H K H N T V H S L [ M I Z Z N d!~%~. 2n-~%~!~ ~ Q P > Q D N G M : \ E J Z R B O 0 I S N L R P ~! !O!  ~ \ Q Z Q Q > ] ` N O f Q T S Y V P R Q P R I F > c ~! !z!  ~ s V V B J U < H ` H I J > J K R Z T A Z J E F H K F L J I P P a H ] Z T ` R X L X T R L W U Y S P R W I P ] I M V P H F E C K I N [ K V Z U O H }!t# $ # !{ ~ O ; J S < H H W O G Y H ^ U E > ? B U P ] b b Z m ~ ~ ~ \ < V O R @ Q X K I N Q X Q N T W U Y c W @ \ W O Z ~#X-~AcLYA -~#S ~ ^ X [ O O G P I U V C R G = N N U L a T C _! # &{) &~"~ ~ n G N S M H D > L H W ] U E V I N X K a Y F Z ~" $ %B#~!~ ~ _ s X P C S L e G M 6 = O > H K X T E T 8 J N Q K V ^ I g K Q = _ O E J W L U A C @ V B X E A N ; R X R L X G L @ = [ W O [ E H L N I R \ I T! # &~) ' # !  e P Q M l C T R J I Z G T B D J I Q < H K ; S ~! """~" !  ~ S V M ^ N U Q B > X H T L Q U T Q E I F W V N X! $f2~L)Z~L92 $X ~ Z L ] P L U O W K L J I G A K [ K Z K c V ~# + ; Dr;P+{"~ ~ U N Y T M b J J L b W E _ B K P H F N ] F g!A$ ) , (~$ !; i L W F P G P F K J a [ G I K P I = U P G T \ P R A S V X W M : Y N M B \ R S R K Z G B C D G G H E 8 R S V ? g U D T S P M G \ R M ] < 8 P l!-$ (~,8(~$ !$ [ Q Y R U > Q Y > V = ? D G I U c I i \ S b o! $ (~+0(o#~!  N K A S K G F G I G S P Q R V I ? _ B Y U U O R ~#~. AgL~@~-~#A ~ T ] H ^ K g D H ? < S H B T R F \ ] P ^ X!7&~;fb y a0;~&~!  T Q R E > U R A T I W O C Q R L T P I K Z j!~% +~0 +~% !g ~ J @ T ^ M S V U V \ W J J S K K X Y I Y A O S J f H R L I Z W D K N G T S J D W = < Q ? I K ] T P U ? T < : X Z T [ [ e M F P _ M V S : X `! #8' )6' "~!  X @ _ ? F G T M a L U C Z N Y G H F M O H O ~"%(I3~; 4.(e"  ~ e R O K Z L Z T W P J O W X B a _ Z 3 I B Q _ }!~& -z2". & !~ v O N : A G X T P ^ C H H F b U E D ; E d o!g( D ww}~w"D#(~!T ` T W [ b S ] V R L I W D X R R P k U V O [!:$ ) , ) #~!  t J T S C 4 R N [ V J N M M G ] A C V _ N P D K R F \ \ I W W \ W a E N J P U L O b O F K V W Y E O Z X H : L b O Z H N T : T T G U R R S V V ~!y# $ # !w ~ L K ` B a Q W _ M J J A H D a 8 B R T P P \ ~# ++; CW: + "~ ~ d P K I Y C F U I E N V Z c F J R b J A J M G P ~!~#|$I#z!~ ~ ] Q K W ^ _ E P S N K < Q Q L Q J P G < U a! &0:~b x aL; &~!  n I P ] 8 I N O M J W X X C O = T J S R E R ~!~#~%)#~!~ ~ N R G p p V Z U ] J P X O X L F Y I W c I @ V V G B K M I V F F H K J Q X S ? Y ] V O L S M M H N _ U N ^ Q a V L L D W I C = M G K F J ^ J A W ~! !/!  ~ Z P M Q H ? W L Y G > O E P > R Y K ; > P L F ~" (~4 :~4 (~"  q F ] Y H F M L P K K G _ Q R E _ ^ K 9 < b ; R W G } ~!  ~ t l V N M I Y L N E J T S = M S J O P T J G U f ~"~+K:~Dy;Z+<#  ~ H K H \ P N V C L D P P Q D J @ Q C L O ` \ i ~! !G!# ~ h W [ ~! !M!  ~ [ b E L R H Z N F S N N f A ] V P D X b S U > V E Y Q J R P I M @ Y N W R H ` = O S S K h S X 6 X O ; Y G I C P 9 = E Y L S O T ? < h X ] c \ > L O E R O L ? B M K O M W X U X _ Q : V N ~! #~(~+ (+$ !  S _ L K I R W Q W S O W N P V s L X \ R N F A \ O R ^ c M X Q B M P S R U G V Q O N X [ H H \ J K M U X R ] i! # &^(~&f# !  o O H P O L h T O X @ ^ J _ V R O H K P O Z C A h q k o V W i ~!~#n$~#a!~ ~ U M Q O O N O E X N i > F Y L I E Q M L ` D L [ H L U W R R N R I _ C M N O I T L , P N F J D X I R V X U R G a B P N N b N R W H H W T N M R : N P J J I M G , N O V H X 7 M N F H Y X I ~! " "~" !  ~ F B Q c P V H R P e Q H ^ ` < U U E A R W < R Q O L P O T X < O = K O _ V P 0 _ K ] G ^ P V @ O N M X I V R I f ~! !j!A ~ ^ K K Q L \ : J B V S R P U K R Q S Y N J N E T S J E Y H H > a! #~( *~'~#<!  U 9 7 c A L f Z U R b L A K N D H [ e K > a H U P D U G H H L d Z C ] E M N V B ; H N \ W b H [ E : : B c S R N a ] H U < L R J G Q G B P S P S ] B G D ? N Q V M U H L L P E Q R Q W E ] U b ~ ~ ~ ` V [ o s g [ U Y O V M D T N T = J T ] S F N I ^ V _ Z n T _ Q U 2 J E V < Y J ? X V O F M Q Z I N D e S L G V R U X V h R R D a Z L V B ^ K M X Q ] R T A U ^ L < G Z N T I H @ L M G H J j! $~*~. *~$w!E l U O M N J I F N Y J M W J g J 0 K N K V ^ J B H _ W K S W g U d ` N L Y C W E J I R E b D ? E F K N O Z X K W H E N U A X S Q U O L < Q R R @ \ N R U B G V T < Q U K ` L N X Y b @ A A T [ f M b I S j ~!  ~ t V _ B ? > ] = T ? S Y e D H W L @ M P P W S Q A Q M = X L Z b G J J X H ` M ] R N M F E S N a E P K H \ R H R @ T ; V Z H Y S P \ S S Z V F E S 6 A F V \ A J i V O B Q L C W a! #e( *w( #v!  a N ; K S R R ` V O L I N T Q G V F F L O F P ? S E ^ Z J d N N < T ^ P H H T M G ] R Y X U U P X a ^ U = C P P G R K B L A d O X Y G I ; [ R A L S I Q E U S O a < [ R = L P K X E [ T a X < e K J U l ~!p!~!r ~ i P L C g < F W T @ D G G T Q 3 K F \ \ U K L X \ U U @ 7 O K Y V a M F \ R \ I ] N _ U X J Q M R H Z Q M V S G R Y [ C F 9 E ? V ? ] Q M V K G R n @ J C a V L C H W M U \ @ h ~!~#u$~#g!~ ~ B U C > _ S T J = ^ X Y S W E < L M Z @ S G ` P C N Q W [ L K M E S K L [ Q U E T H P T U M e Q : B L c F J a M L E F I L L W I I A W U L Q O F C F U P : M < ] Y ] V I I b c E X R S ` C B e S Q V Y i! !~"^!~ ~ i d @ T N U W Z M K 5 C M H M Q R R K S U S @ U O G = H L V : R 3 E S N R Q L B X R \ M O \ [ I X V Q P D J S C [ @ J X \ T 9 ` E \ C a c K P W Q ^ 8 K U L M D X Z Z J ^ Q > G e ~! !O!  ~ \ Q Q L H ] U ? N N M M e P Y U K L j H Z U G K E R V J Y C Q J X U P J W E G Q M X _ U D S V S P O P P : S B R H G L N M Z N G ] T O Q P _ T K O N J M = L J T M M Q D L f Q N C P = I O S O H D K F R ` ~!@" !m ~ m H X ^ ` Z C 9 I [ E O a L D I < L Z J L F W B ` L V X Y B Y O P @ Q V N L E N N G O Q O O J N N M Q O j A B S @ P O S B M U F M G U P N K L P I P Q R ? E B K T J J X V W L Q T S ~ c X l W R A N R W S W V Z K K W H X ] R P O L I [ A I B M X O L L \ e Y K ^ Q H Q S X d Q P N M T X N W ] W R K d ^ J < U G F T M Q W @ T [ T K V I N K A U R W C M ] A P T L Q P H N ] N S Y [ U F R O A = N S { ~!  ~ } S P B Q f T J < O N L ^ K h J P S J ] V M V H H < T \ Y _ < C ? \ L A Q Q Z V K S O O O W Z V E K P < E \ U N E G I W N \ N C U T Y P Y W Q R K @ 6 P I W B ] @ : L F S N W j a P T Y ; U O M V G L J S S J T T P R C F Z M H a M X h B V U R V D _ C C W R F L [ T N U c N G T < F C Z U W L T H S X N I E O O X ^ a U B : N F M R Y Q Y @ X J G N D G Q X M I H T U G F F Y V S Y M G M F [ M V Y F K d x h X L O E Y U O k S H J W ] Q M N A Q O T Z S b = N e g E P D T @ D N M ; ; C S S L F L J Q o N O [ O ] K Q K M S V C F F n M W V S R P O A > O : G H W ? U \ T ? L ] U P ^ [ I K M I [ Y E T ^ D T W Q N X V W \ [ N W F O N K N E G V S L R X Q V Q P T F Q a I [ L ] V W _ R R U b C L Y \ Y H H F B Y H F V O : [ R B L A F [ L S P H C 5 3 ? W c X c F m Q V a D G O C Q \ ? b a L G = C V W [ < G K G ] Y K ^ H Y d L ? Y - Q P L Q E Z J P T H R W W : Y J U Z Z K X R V S Z \ L V Q R P K U H e D J V F B Q Y J T R K H Z a 2 Z K H Q g Z @ R ] R W U > R F ] \ @ G D ^ M M B Y F F O \ E P M [ \ R ? M T V O L R c b R \ S ? ^ F T J S W h K S T I S N X b K X ; [ E U J c F K Y U W W 7 Q O W H D D P R [ K M O J M K O B ] W H V R ^ J P < M R = T Y J Q P G ; W E R Q T U T B / > X S U Q L \ P F E H Q K D ] ^ Q U P K A O I T M K I R [ \ U H H J \ D U U E N M L Q V V L H E H X O T @ L A T > W M V L V C = L K D I T @ B U g S U D ? D G R V N ` Z U N Q ? E V K N R S ` U G b L K 8 N R Q K J Q O O T E R G T N Q U < U S X P T K Q K I @ D N Q : Q O W Z [ P W M I d F F X K V ? L N E C Q Q H T a E U L @ H J [ Y J G [ ] R X S N V [ Z A T O L H J T [ D @ ] Y h 8 P I S K a I K T G T N \ L D Q J p K _ ] Y M X J L D L F = C Z B V ; U ` Y H V P [ Q R W G I U H ^ Z Q C A V c Y K P U b E A ^ H M _ U P I T A U H H W O Q K N R F D M U B P O T [ N \ X O G S H W G Z T I V J L H Y Q H X T I H N Q C 3 C ] G K P H V B Y C _ I J K X L M L J F [ E P X J A Z Z a Q N D A C N K C c Q W K L Z B _ Y P P F M P L U \ E D P a : @ O Y R M R a C N N P X B W R C ^ P R c L ] V b H C J O : O O P D P Y < S R Q C O J F E K L U N Q P R < U d W T @ A ? F E C L N G O T ; H N 7 S Q M Z W P < L B d U D K e ` Y [ P R N 7 F S H C P P T K W : O M I N G @ E L J P T N E C @ Q D M Y [ L P T W B M W O P B F W ` D : E _ L X E O X e A L a ; H K < N R L _ S f R X I Q @ J A T ? 8 R P R E V b S N r T ; Y K J P ; ? T T ] E M Y I G \ 9 L J I U U S ^ S V F J K : a e K L K N W R P A C V I K R ] S Q _ P 8 U N B G R U T O L [ A P ] P F J L ? L ^ U ^ [ H T B K N K Q K ? P H I M M Y _ O @ O D L Q A C a Q Q L N O D N ; B H S P T S 4 O L ] L P H T F M V \ L E O E W S ] X I U R O T S F L W J V D G S a A M T L ^ S L > T E T a V N Y E \ P L P X E > U L [ T ] M 5 E > Z F R X J < N Y O M I V L h J @ ^ X R G A F H Z X R W k V M D N I ] Y A R M N M M E W K I ? J M I O H Q X C Y ] O O W M A R H N Q Y Y X G @ m > \ F ` D G ^ T O O K f N B P F I X I K E S B D J K > J R R F P S \ _ N Z L K T ^ R P V O K R B T N D R > L U Z a M N B M N T P d W ? ` \ J ^ ; S X J O P 6 W > D A ] T L T I P F W X S j @ J Y M V U O [ M C Y : H T S b T B M O T F O I U ; P T T L U K \ 4 H P R b S S ` K = T S Q B O P X f _ J C O d H Q T S ` [ M O O 9 @ K N Q X @ [ C J ` f J N P K M P T E ] N T R P R Y T V 9 L Q E X P K D ; Y S P Y d ? K W L M @ V G E M 6 K W A R C W O = 9 F > S K F D ] M X D M ] V \ [ O G M Y W [ ] M `?a D P Q U H I J D [ P P l N Z Z Z a U G b C Q b U K ] K = I V G ] U D > ] ? e B Q S X K U \ O T E K O J Q Y S K _ R [ M D R L 4 O D W @ N L Z > V I G I K H X Q ^ O d U N K H X f M S T < \ L X P = V E I Z Q V R N L I N A X M U G Q U P L O L I N g Y ~ ~ ~ Y \ C P K N I S 5 W K Q G B G K G @ H O G C S 4 H ; [ M Z U U Q M a G ` S M G G M K ` F B \ P M \ S S [ F ] Q b L X J I J U X Q P 9 J < O N F M 9 M E L O Q T V X P S P K W S E R X c F W R P M V V Z C H R = V M N Y V > J ] ^ T V U V F N U I Q E T P O > J T M S L P b Q @ N N Q O O W I 5 [ T O M W H U J Y L H ? J ^ I U ? N G B V L I I ] K 5 ] S W X 8 R \ Y T M ^ Q K M G < B ] ] P ` P T C Q n! !w" !~!  q P O K V J D M W C c V P = L V A K L C M L O V J K P W [ ? ^ H Q F D c _ V T B P I G F ^ R _ H C ? R F O D W U T [ U N A D U R T ` ] F ` = K K V S M Y Z M K [ M H L M ] [ e W _ \ c X U S R W C J J [ I 0 E D N Z R T R U H I E L B _ O X X P N L B R D N F S C Z W Y I R N X N P K K _ < R L Q T K X W [ _ H ] ] M M S M R Y ^ F J J Z J K P S U _ T Z K X O D U F > P K O K A E N P G O B g U N! "w%~'[%~"~!  d U R G B O V U N C ; A K [ D J W U R W G S O [ I A Z U X \ N H T Z S G \ D ` Y 8 \ V L M I R V R X J V D [ J ^ M Z L _ S C J N Q T b R V ] Q I Q U S T V ^ Q R X [ Y o n ~ i i o v l ~ a v e Y c ? G N U M Y k I E \ a I ? K L B R K [ R T X O P M R Q T b X Y Z J ; M L R H f V J R ? F E P O U X W I I V Q U U e @ G [ S X ] E Y W N G M f W N V j S ] B M ` B R [ S Z Q E N D V N J X J S G ~!~%~-61~,~%:!~ ~ L S G H Z P F Y L F F B Q ? U T Q X A P H \ = ] H ^ N T M S < Z C P Q O O [ W T L ? [ R ` B c I L F V Q [ J a I K M T [ P I M H K E ` A O A ^ @ H [ P M S C U M Y a c ~ ~ ~ ~ ~ ~ ~ ~ ~ ~ x k U b U J V J W N M D J Q E T N F R M W E M B P E M O Q L H @ _ U C N O L I R S O S ` O D R E > R [ C V X J @ Z O H Z H R 9 : P C S ] P N V R b R Q a Q D C T L B S S B M G H S G Q \ I W K T Z V ~" '~2 7~2 '`"  ~ T X N J E 8 J F ` 8 I R ? R L M Z S 6 T F R E B A 0 L M B Y F : H R c I R F < Y Y S G < = P ? E ^ J W K T F X F @ \ _ D K _ P W V H W Q U R A R : X e R H \ W a m ~ y ~ ~ ~! ! ! ! !  ~ ~ ~ g u m a Y ^ L R D Y U R H N Q ] L H d Q ] < M Z W U T T S K V G M O J C O a Y M > < s R U U V V N D F A ] H N H X G < [ I I I T Q @ D F T I I W N Z ^ K _ D T N F P N P P K I K S ? Y E _ G P = b a!~%~-d1~-~%~!~ v J T I O \ G Q T H T Y E ? S T V M C E A U D W [ T E N L R R J L L j I [ Q _ W K F B < X M E O M 7 K N T P W F J X M K ; K F Q P X L H K L Z ^ U G V K O ^ ^ l j u ~ ~! ! ! !6!H!V!C!G!"! !  ~ ~ r U c J K O K ^ H < ] X I > ] O _ O T T U Z J P X h M J [ M S = X N M B V V Q N > N R E C T T N Y T U S L ^ > I D Q : D = F V H a W I 9 W J S I T X U W G \ Q Q F G T V _ O [ T Y Q \ [ N H Y [! "~%~'~%j"~!  e T I T d I B I M > B J D ; > J O D A G L L 8 Y P T N L T C J C K Z O M W R N N A G B V F H h S W H Y U ` B J P H G ^ P J V T C F \ C Z A A F a I M U T b ^ X i o ~ ~! ! !_!~!~" " " !~!~!g! !  ~ ~ p l g N K E ; S ? Y S X G @ N K O X ` B H G I C Q Z O K 8 D U J K S K F T Y P R O N S P K W T O F Q J K W L E A R N _ T R B I ] : Z V P V H Y W B V V J ^ E M C L H B O S Q ? R D 6 O P \ V M p ~!~" !~ ~ o E J M R B M I D ] S ; B X E M P P L P Z M P P F X N P M W K P [ K V F \ ; ? a T 7 E Y N 7 X K O K T [ X O U Q A ] _ M N R I K = U L J W F J H V > P j L M h p m ~ ~! !7!~" "B"~"~# # "~"?" !~!9!  ~ ~ y h Y I G W U K _ G J 4 Y T J W U U P V E R X W Q H Z P X G U P U Q G P P K V E Q K b H G 3 B = R T A N c @ \ b A D W ; U I T Q a D @ U R ? O N < P E K ` O A ] G = M N m S X M a Q 9 _ T L R c o v { Q r a F R W S Q 3 M Q R Q I H B I R D X ^ C ` _ V S Q T Y M D G O H H G e T K T R ^ R Q W D S L D T W = X K 9 G H N ` Q J P ] B B G G X L H C @ R V X R G X K O t ~ ~! !F!~" "~# #~#~$ $ #~#."~" !~!<!  ~ ~ q a U I L N R Z T J ? N Z U R Z T U J Z Z U p v w b R c I D J Y @ W J O K X N S H N U S X < K H I L W Q U C Q R ] = D G T H ? \ L G O N c P B W I L V A [ F ^ G E O G O R \ H N P Y P S T 9 > J T K Y P G L M ` D T 8 U J V U F T A V R X M F I F S G S Y \ @ X J ? I ] N = M W K Q ^ Y Q H ] M W U ` J O M i N H @ H M D J Q < P _ Q c Z X ] B V Q V K W [ G X Y l r ~ ~! !~" "~#\$ $~% %2% $~$ #n"~" !~! !  ~ ~ b X U f Q ; [ U = Y @ N m T K E U I [ i! !Q!~!T ~ h I X [ T M W V T R R G Q M D R P V D V T a C 3 P P Z O M O b > O E G : T V H J H W K G U U A U H = P N Q M a A 3 P Y I @ S A J N N V Q E O H G L _ W ? F U Z L O X A @ X J 7 A N R W K L Z Q O p ~ | w J R B X J I Q H F E T P S ; J F A G Q N S H L X T V T \ X G W R ? M L S P P > Z J J U 6 V C O O M K \ w t ~! !^" "~#x$F%J& &b&~&g& %,$P#z"~" !V!  ~ w [ ^ a P F 4 I @ Z M O P C V S Q T ? v ~"S$~&R$~" !  V X H O A G ^ K R I J F Q I H ? a S N R F P N < K E R W O M J S \ V > Z F R I O f J Z \ U ` N 9 S P E Z > V = P \ I N T I B P N M R M V N B _ A = J Y O M T P X @ ? L U M S M Y L P G Z ] ~! !~"=!~!  _ L P R X S L G E f P M W M B ? W H L I S O L T ` Q U N W Y L G J P J Z i U e e N O V 4 G E O N ` m o p ~ ~! !~"D# $ %/&9' '~( '~' &3%+$ # "D!~!  ~ ~ c o L K _ 1 F S Q 5 L I S P e T ? b k!\% +b/ +Y% !g _ W G I R ^ ? I S G A E S F I X A S ] 8 p F a O J S [ H P L R @ ^ C L J E L E ] K X O H H Z _ K F O T T N F K S b U ] Y I T R Y N ? M H R X E D @ Q W D R M R S J _ W P T X Q [ D H T M a! # &~(~&i# !  V N N F G B N K T M A W @ @ Y J N T ^ X F d ^ T T P B S O X > F U R Y ; ` = Y S K J > ] K _ F P j k p ~! !E!~"~#~$~& '0(!) ) (~( '$& $~#~"~!~!* ~ ~ { _ S a A X W G a T G T E G X U J X ~!~&Z/ 4 / &~!~ g H N \ P X P 7 _ J U S D U K I M L O G O ^ > Q d R R T b T T ^ Y D @ M T @ @ L J I c J M I Q J L ` G S J @ A J X [ O Q F a T N J S O S R Y R T T ^ b H C N R \ W M _ Y J Z O C < = L [ ~!~&~/~4|/<' !~ ~ N S M H ? \ L @ O A \ \ = F K U Q = G N T D H T I T X D S \ Q S = T ` Y a F ` U J W E Q V M L N c ~ ~! !Z" "~$ % &Z'~) )~)~)~) '~&l% $ "~" !Y!  ~ k e c F I i T P \ \ M W L W Z L T R |!Q$~+7.~, % !O j S U R B U C H C P W Z ` Y \ C = [ X X [ W ~ ~ ~ ~ i ` h J K U \ U X ] S W I = f V d ` J I @ Z O b = U L C N ` Q ; L I \ N E P J ? J B T _ R V G U N E Q H ] S S A F S a Q X Z T N a R z"9(~4~;~4a(~"B ~ V E L < K N R G V K G @ I J @ N T S R E O S G L \ U M \ P X R P [ [ P R G O a B G P E P E E S Y w ~ ~! !U" # $ %*&~( ) * * * ) ( &x%5$ "~" !a!  ~ { W T _ P E I E > Z F E A R < d P ` X ~")% &c% "? ~ S > P F 9 Z X L A F N Q c a U a A [ C ? V ~! " "~"S!  ~ \ E ? I S S W A @ Y L ] ^ R O P c ] U I 7 J O W R [ X N J O > I E R e ? I Z M V a E ; V N b G S O C O V M G K 8 T L C D N \ J E u!~&~0 5>0 &~"  ~ L I P g D Z K G U @ P M K I J U a T T O C U H D 8 H T a ] Q S J O ; J Q K O M Q I N T A X U T Z h ~ ~! !<" "~#~% &]'~(~)|)~)s(~'~&c% $ "~" !J!  ~ q d L \ H ` A U I L K H O R Q H I X A x ~! !~!8 ~ i A L K T G G K L = P J J W O K 9 W Z 9 S h ~" $~&@% "  ~ c M Q R M P \ P n Q J K b Q ] U J Q V C S O M < J M P C ; v C n X P Z _ 6 [ k I U [ V G ] R T K P ` J e I N U W M D U N S B U Y g! # &~(~&~# !  o ] R U I [ N L 8 = [ ^ d T G D S @ R L ] j A K B [ k \ ~ ~ a O H V N U N Q @ P U ^ T H Z 9 L V Z h ~ ~! !2" "~#~$~& ' (') ) (~( '#& $~#~"~!~!2!  ~ ~ f c L M L a E P H H G T J 6 Q < J ^ N N ~ ~ i R ` W ; F H L N I F G S ` S A O D M N U S R [! "~&;( & "~!  _ ` K M L H H N O E ] = N K M W K I W R F @ O I K S T C R F S G M W M C ? S Q [ O J H R = Y ` O @ O R P A T C [ P T T Z V D J L W ~! !~"%!~ ~ h I \ I S ? ] k @ _ X Z ` _ > T C G E X X V ; J = S g a ~!  ~ ~ T \ X Q U Y ` K D U S : Z Y L Q X h e ~ ~ ~! !~"@# $'%)&;' '~( '~' &/%D$ # "S!~!$!  ~ v j Q K Y I J S U W ` Y K X > Y Q S K U I D L C L O N P R H O V T < G b Y W G J G @ \ S > H g ~"E% &1$~"& ~ S H Z S J E F O Q N Z D N < J L E O F R i J L N D K X O W @ \ > E e W R Q B D Q R J P T ^ Q C Y S H Z K O I K c U G K J Z H [ J R Y f t ~ o f a H U M/~ G ^ P Q E > W W h L d O R T D b A K O I 9 f ~ ~! !  ~ Z \ E N G h J M P [ Y F J ] ] \ < Z ] a ~ ~! !X" "~#~$d% & &w&~&s& %'$d#p"~" !X!  ~ ~ _ S P L U R C A K K J M T B R [ O [ I @ F S A B F ] \ E N M W F I U I d G T G P K B [ B H f m v! " "~" !% ~ R L P V I ] N P Y K G Z U B E S C M W W 6 R O U W X L J X L _ O Q F X R F B K T C W @ W K ] _ a A \ D Q G X \ N ] G > e L W E F @ K K I U N M R B D _ D E D \ N C G [ ^ b F R X S H R L M W U M \ S ~ ~! !  q l T C R I O H D B Q S S _ T L F K Z j y l ~ ~! !~" "~#u$ $~% %)% $~$ #q"~" !|!, ~ ~ ~ c W Y ` b O W \ E H G H < Y M X A ] Z Y M O L T ? I S K X U Y M G L _ K Z K Z @ U R ^ M @ O W Q ~ ~!  ~ ~ F F S > Y Y O M b L S T Q W L ] U L _ Q L L O O P R W G X Q N E Z N L d Q I a Q T U Z Q J ` L R ` = > L 9 1 C < Q c T P @ < T P D P J 6 V W O M ] R ^ R V = ? E H X I H R F M G M R I G ] G K H F N X b ~ ~ z q J b F H Q J M V F U T a H M W a S W a [ k ~ ~! !B!~" "~# #p$ $ #~#y# "~"*!~!6!  ~ ~ m ] T G I Z N T J D Q \ I K Y L T H Z E k W E Y Y U R O O K I E ] Q i \ . _ Y H @ R V O G B W S Z W e l c K O G L ^ H _ c N U R Y P K b I K ] ^ B T [ 3 L X O K B _ H U = V U N E M > S _ V V D [ ; T J K T P I Y K > W M S S ' H P Z [ e \ R L P F F T R G L \ S N P J Z ] C P E X L G Q = S \ U F X N E K \ N b M Y \ Z Q b B J F E E ? K D S ] F Q @ A P @ M V _ e w ~ ~! !=!~" "D"~"~"~"~"~"I" !~!7!  ~ ~ k a K W X E X 9 N _ _ J : Q j B K 7 I [ R H W P @ T K I M K U A [ @ f I c J Y U 7 e H U ] Q L K Q E T V [ o W ; L ^ [ T \ > W @ V A S L M ^ M T T W H T ^ O P U \ V G [ _ H X Z A X R _ M M Q S E T ` E X E T F E M P Q Q = D Q Q E V N ^ G g Z T Q R P O Y H ? X P N Y = N G O Q X [ N I ? R W > W L O E M V J A S C K V Y A V B H N O M ^ R N L P h D O P ` @ [ V j g n x ~ ~! !6!q!~!~" " " !~!~!Q!#!  ~ ~ y o h A T M g I N _ O P W H M N \ i Z S @ M C T O B G Z I [ S P I T < X ] H U ^ S d Q I P _ S P P N ` R \ O b P G F M D V T ? J H O X ] C 9 T I L L Q N U > K R O L J O E Y H S L < W T I K X J \ > \ J P a K J > F ] D e K R O e V I H W U S C G @ P B T C U N f P P N N M G P L Z Z P R > Q X T N H a P \ 7 P J \ Y I U S U I \ P Q J > K S Y G B N I L H J I a > J I L N r } ~ ~! ! !#!9!K!H![!:! ! !  ~ ~ y r b [ Q E V I T 7 ^ C J : L R L ? V W J H e P X f F W R P E ? W R B P W O P \ _ F N R \ Q R X b E P [ I G @ V F E R M O X W J ] T J X K Z S @ ] 4 M G < B [ [ K L a W O Q D [ T L F U I J J > [ B \ K ] U L A ] W V [ D D O F R M Q J = F P [ N P B G S T 5 K J B @ T I U T P A T K I E O P W R E W l K R C Y J a \ Q = J A > R G \ R X X R P Y Z S F c @ S = Y 4 G N C U \ b g m ~ ~ ~ ~ ~! ! ! !  ~ ~ ~ ~ ~ z f J P N Q . V H P T Q Z H O Y K G B I N W D B F I Q Q A E ] X R = J V W C N 6 i Q \ K W [ W R S N N L ; P W U K K ? G B U Z N F E O N X K I 9 \ V Y 8 G F K Z F N K U @ U G V E E U ] M O I F M U U = T Y [ N F N U D M ] F [ I W f W V ^ M N J N S F V H ? B I Q I ^ H G 7 X J E L U N O O O J ^ G S K S L Y F c c ] > F O P I H U W W K H P C T W 3 \ T H I V U U ^ L X _ Q d a n ~ ~ ~ ~ ~ ~ ~ ~ ~ { q f n [ U P Z N G U N S > P < Z V Y Z P ^ V R D _ Q P M _ V R A I F S J N T ] Y N O Q G B Q T N [ H U = \ ] D @ M W a V Z N S D ^ W ` O i 5 ] S a Z F h b F U G P U = Y J Q G T J E ; R R X R M I ? U S ] ` F N Y ] G H G U O [ _ E O A S V S Z \ M I F S G L E W J B i 8 D L N Q Y D G N a ` 2 J L X G W S A I X Z U T W [ Q S U D E V Y E P I Y P Y U C Q R U L O R R K P R ; W B e O ` X ~ l i ~ ~ ~ ~ w m s c V \ L B _ M > > X ] I E I X F b F R H : W E P D _ T [ b K ? G W 3 L Z [ Q I H [ L > W K F J O A Z I G L @ P e R C V [ N Q A T X S S E E F B X B U ` _ e K H S E H G N > I h M R Q T [ X J J N M 3 K V I M H ] Y ? \ O < N S N S J R L T V W J V V T V R Z O T O b A [ H L R [ K U V T P M S U Y N P Z F ? X [ I E H R D > [ N O L K V I H K L ? R 8 J = F G d U H ? C L Q I M S P N I R M ] [ _ h j Y g \ p ] ] h X J V F < A J R G A N Z W Y _ H j W Q Q D J L W J M C I X U \ O g T _ ` T K V U A Q > Q S b M K K N G L M E _ O ? V T B A ` D X G K W R Q @ Z U I T Q ] W K N I R R M c L M _ M B \ Q P G R Y e Q G 4 \ G I G K F Y G ` T H P L n C R J W Z U W @ X K S U X H N G K Y U \ O N 8 L W K T _ [ R 9 R G C T C ` T U ` Q L Q M L \ O H Y T > [ M O B ] W E L K H L T C K 4 S S K K Q Z W T S K Z Y a \ c ^ G V S S V P K c N F W Y A ] 6 Z U \ R H P R B G V C Q K T \ Q E [ C ^ [ X J B P D R S V ` H R P Z D [ ? P P U K T c J L ; N D W = L G H Z I Z V c B L P L K U T O H L f O F J F a I P I Q O Q \ P Q T E Q M D F U V G W 9 F A F [ G U J R F O N B a M g E J P M F Y L C Z C N ? G M R L S K K D J T Y ^ V U [ a W F U N @ Y S P = F Y M D ^ Q L M G L D [ [ A R Z I C ] U K P T A V M [ M I X d ` M R Q a S R J J N P M T F Q M 8 \ S J X N U N J F M N E \ V O S [ R O N G I G Y O R P P L H S M K E H P \ P B E I ? T \ Y R Z M D Y E \ D K L C G P > R X ^ X X U O T e B F [ T O H 0 b M C T X [ T V F E H > Z X = Q [ B X S O Q F T @ K @ ] U H T 5 @ U R j = P I V V B : P R Y M Y < P E P I Q D J Q S ; Q M S M S . O T O J Y G Z K J b Q F Q U S U L N S \ U w L I C a M a M d R U Q b W T ^ P J P M 5 D E R C N K N X W O B [ D E U U T < V F O G F V K \ K ^ @ Q ] E D I : 2 X P M ^ c D O K W I ` Y A j J Q R T X U k ` J g ` ` Q T ? K X [ [ J L S J e V F Q O K G h H E J R Q O T V N D Z G a G K Z E c L C a G H U I V N H B U W d D L R S Z M ] V V M P X U W N F J C Z a E V Y B [ T E R M C Z . G K Q D M = D U G Q ^ O M E P W I E U O V R R X c J E E X I V U S R X Q ] N E ` X K R M E H ? T ? P < P U K K Q l L Z B F ] J _ T M M M ` W V E V b F \ O T M L = L K L N I V R H B I V L r O [ ^ U ] M : J I P 6 N = Z N Q X K N M T = Q W J N K J V [ X S L f V V M B D R d K V W R U K U N U C 7 H 0 I O O H Z T N A I [ O Q \ U [ 9 W O I N > G L ^ < J F G D \ P A Z 9 Q Q L D Q S ; Q G Z Q T C Y I [ N N H I N S C > P S G 7 I ? C I R N 3 O ? O V X N S N _ D M E N R U O ; \ ^ X E X S J N V L ^ Q T N O J U C ^ A P A I O D L J E L T R : b U I T b > G [ ? F M H ] T U N = E W W A V A K ^ @ J M < R E P D a Q J a F H K F F K W W N L N N X ] @ V b \ U X @ U H = G G L V J T ` J Q [ I S T F M D M V J @ ] ` O E T B \ [ f Q ] K P Y H V e < K N K @ V G 6 [ < L A < I Y [ Q I K J U O O Z [ A V V X G J _ S V J \ M S h T ] J B M I \ E U R Q < O F 8 [ B = Z R J D 4 W Q H D ` H W O Q \ G E Q V M ^ H ` Y X Q M C R j [ U L B Z R L U T O R ^ @ R M E V H : T X ` P F K I Z M B P ^ O ^ Y K U O Z ^ S N I P N Z S S A L c U W P P V Q 7 ] D : \ ] T B T L X M T P e P P N Q L @ K Y Q M Y S @ G D I K R J R = F @ E T D P > N J V P ] Q F ? S G ^ W O U O I D N < \ I P U T Z O O C T T E _ N R I T I _ O R Z N O ^ F F O M W D 8 Z A Y M > Y T V Q D O X V T L > b M M R Z U Z > V P Y \ I Q V Z I Q G ^ K Z G Z F G U [ R ] R H d R P A > E [ P 1 B C A Q Q F P c Q D E U Q R V Z L \ S O V I O ^ < G Z e O S O I Y J J K W O O L P E W J U R O _ O Z B G H C L A J > S D M L Y P P W ` R E F Y 4 V T V e [ A E Z Z V U R E Q L I O V J S D Q [ U Z G X B > a D Y T K H C L X H W X N ` I > V T Q X J [ \ X J E F F Z e V [ [ I B R K [ K R Q B U J j S P M C N A S ` ] j N F U N Z T E V Q I L R G I J G N H O = X S E [ K L @ H E G J J M H R J T P C W S V N R ^ P W X A U O Q Z I P O Y 7 H \ J K 8 O M C E Z N Z \ T K R L ] K C R a Z J K N W E M @ S L [ W K [ Q a C G Q P R ? D S U ] Q M S H M Q M [ K K X A U Y A I C U S E M K N B X I ; [ C J L T U O C U