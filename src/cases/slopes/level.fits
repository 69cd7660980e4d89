SIMPLE  =                    T                                                  BITPIX  =                   16                                                  NAXIS   =                    2                                                  NAXIS1  =                   96                                                  NAXIS2  =                   72                                                  EXPTIME =                   60                                                  DATE-OBS= '2027-01-06T21:00:00'                                                 END                                                                                                                                                                                                                                                                                                                                                                                                                                                                                                                                                                                                                                                                                                                                                                                                                                                                                                                                                                                                                                                                                                                                                                                                                                                                                                                                                                                                                                                                                                                                                                                                                                                                                                                                                                                                                                                                                                                                                                                                                                                                                                                                                                                                                                                                                                                                                                                                              \ ] P G D O E A Q P T F O N @ T R g Q N [ Q X K Q Y V P D S P V Q Z N Q V D K J c N V U L ? Y K V B K \ ] B B O V Q R E U Z K A G W > N E N M O ^ S \ N J S 3 O Q C T I 6 M E J M \ P O S = [ D S D E K b V I L C O I V A L G H V P U [ Z A T = N b M K Q O O G Z X M R V Y S V L D J Y Y P I R ` ] H O @ D Q O Y \ W \ J D T j S C Q ] E W I \ W R c K H b F e O E O P Q M Z 8 I L a ; L D H U S ] I R [ X L Z F a Q N R W ` N K U F > W K Z E 2 R Q _ T R U K P A T G K V X E c I W Y Q Q a X S = H [ Q E I L V S Y K S D P Q M @ T N d @ R @ d N T @ M Q P D S K V J O Z [ X P O W N F I N R f A T < C N Q 8 T \ X Z ] b M b ] Z X \ T 8 Q N C < V J I Z C I O Q O S K N \ U K ` ; P V Y P K U M T 2 S G X V V K S e j M G @ X H S K d Q T Q d K S H X @ G M j e H U O Q I G L M L S T T T F D W O L R T R _ I R [ Q T I L I T Q [ R I _ R T R L U I H = D Z N B \ > \ L R V R \ O L H A H Y W ] j V T B M e T N R Y > V ? N P U ` F E E J E E F ` U P N ? V > Y M P F E R I L [ M \ O ^ T = [ M ; P L Q ? I Y L E J \ K @ K \ J E L Y I ? Q L P L Y R @ A P J T W O > C U D Z N T F N 1 M U F G N P G V ? Z A G \ < S L \ ] ? J L X C V M V C X L J ? ] \ L S < L P ? N G S N M 7 N K F J B Q V U [ P T K T M @ S V U L J L U V S @ M T K T P [ d S I I @ V P I K K Z M ] G I J J N Y [ D \ P _ M G W U J O P R > ] > M Z P U U < Q I U W U I Q < U U P Z M > ] = C R O U < K X ; D > [ O I P N X U I Q T R S U ; I R J J J R I ; U S R T Q I U J I e X G J E G K O I W U c B V K ? L ? O j \ a [ @ S P S E ; d [ W K F C J C Z F L U R Y R U L F Z C J C F K W K W T 7 K M I F _ N W B : J S H T 9 [ X U F O S N A I E T E I A N S O F U X [ 9 g C X : _ G K N = F T J S F = J R M R J = F S J T F = N K P G M U Q W ` a G J A R A ^ N ] N ^ A R A J G a ` W Q L = W O T _ Q C E P \ C M N V F R R X W T T T _ T Q L Q J Q L Q T _ T T T W X R V [ _ N F K \ ; R I J R ^ ] I _ P U P _ I ] ^ R J I R ; \ K W O ? U P B D P U X J N Q i ~ i Q N J X U P D B P U C K A c T N E L M K N W = Q Z A M @ _ b P V G B @ I m ~ ~ ~ m I @ B G V P b _ @ N O ^ N g C Q Q O O a K S H K Q O E O Q K H S K a O O Q Q W H [ X Q S J T F @ P [ \ ~!a" !a ~ \ [ P @ F T J S Q W H Q O J \ U S C 5 H Z M O L T O X F M N Z K O c `! "6# "6!  ` c O K Z N M F X W D V H I B L \ W K R F A H K M : K : M K H A F R K W \ L J L @ W N V G V G B N ] ~"G%c'A%c"G ~ ] N B G V G V N \ H F X W H Q B : Z D V Z S ^ S R P T O M K Y H `! #~) , ) #~!  ` H Y K M O T P ` O Y S I U N O W M I M S P T O T : T O T P S M I M W O N L Q D D b 6 N b R Z L u!e%h-L2 -L%h!e u L Z R b N 6 b Y P D C Z I N P X 4 [ G K U S 8 U N O S D A B L y" ) 6J>D6J) "  y L B A D S O N L V C V _ N K Q W P S I H M R W \ E \ W R M H I S P W Q K P T U U U I R V X X E s!~'A2 8~2 'A!~ s E X X V R I U @ 6 C ^ Q _ H Y _ Y R Z J a C G O P O [ Z ^ > A ~# ,!>TID>T,!#  ~ A > ^ Z [ O P T T P E A Q R N a ` B G T F T S ` b ` S T F T G B ` a N R L E T \ b 6 N b R Z L u!e%h-L2 -L%h!e u L Z R b N 6 b U = I G X I [ J Y I C U M T > E L N O S D A B L y" ) 6J>D6J) "  y L B A D S O N T W T d R S N Q C g C m K H J [ r ~ r [ J H K m C g C Q N V M Z N N V G V G B N ] ~"G%c'A%c"G ~ ] N B G V G V N S R K L N V g X B e N H P N R O O P T O M K Y H `! #~) , ) #~!  ` H Y K M O T P E E Y L M F I R K J P = T L q! !~"R!~!  q L T = P J K R I \ Z R U Q S J T F @ P [ \ ~!a" !a ~ \ [ P @ F T J S Q ] N Z Z \ L R h M I P C F K L Y D X F M N Z K O c `! "6# "6!  ` c O K Z N M F X W F I [ H K O M H P E I G W! # 'M* 'M# !  W G I E P H M O U Q L [ U P B D P U X J N Q i ~ i Q N J X U P D B P U S L U ; Z ^ Q Q M X F I S A T T O @ _ b P V G B @ I m ~ ~ ~ m I @ B G V P b _ @ K L _ W X G Q K \ [ V R F u!~'T2>9 2>'T!~ u F R V [ \ K Q ` K Y ; Q W ` a G J A R A ^ N ] N ^ A R A J G a ` W Q ; > Q V T H G T f V O N S R A ^ T R X W T T T _ T Q L Q J Q L Q T _ T T T W X R C E R L K J L J E B > A 4 ~"L* 9 B 9 * "L ~ 4 A > B E J L Q ] U P W K F C J C Z F L U R Y R U L F Z C J C F K W E V < G F V \ 8 P _ O _ [ R A H ^ 9 [ X U F O S N A I E T E I A N S O F U X [ 9 7 D T Y V O Q K \ [ V R F u!~'T2>9 2>'T!~ u F R V [ \ K Q G P P T ] > M Z P U U < Q I U W U I Q < U U P Z M > ] P I J K Q B P L U L U F S L Z S Y U I Q T R S U ; I R J J J R I ; U S R T Q I U O Q D P O G O M H P E I G W! # 'M* 'M# !  W G I E P H M O V I K S < S L \ ] ? J L X C V M V C X L J ? ] \ L S < P S G I M G > V X U V Y L 2 O I C [ P T K T M @ S V U L J L U V S @ M T K T P [ 8 Q Y V J M I R K J P = T L q! !~"R!~!  q L T = P J K R I 1 A M L Y > V ? N P U ` F E E J E E F ` U P N ? V > Y J A ] E L M @ S B M D _ O ] J Q T P L Q ? I Y L E J \ K @ K \ J E L Y I ? Q L P > D L R ` \ N Q C g C m K H J [ r ~ r [ J H K m C g C Q N U L D J e j M G @ X H S K d Q T Q d K S H X @ G M j e c O @ T Z H b b > K L L M O L h J L R T R _ I R [ Q T I L I T Q [ R I _ R T R L F [ H L X Y R N a ` B G T F T S ` b ` S T F T G B ` a N R g B ^ L K S D P Q M @ T N d @ R @ d N T @ M Q P D S K X D [ E D T U S I L F Z = C C T @ < C N Q 8 T \ X Z ] b M b ] Z X \ T 8 Q N C < P D O G R E K Q W P S I H M R W \ E \ W R M H I S P W Q K [ A B S J A @ O ] ] N L G b N K W Z O [ B S U S V Q U : H X D F c P R S ` L G R ] = N K P V R ? M N O Z L I M O V > A N X N Q ` P R O Y T L V S J N O W M I M S P T O T : T O T P S M I M W O N [ X F G M T Y > \ P Q W R Q Y [ D ? E R L M J G T O R T ^ d I \ Q S Z I N Y U a U P N U = \ R I P T C X 9 ] L R L I Y E N T C U F X L \ N E Y [ X L \ W K R F A H K M : K : M K H A F R K W \ L ? E P V M N Q [ V K I O I E Y Q D S D E ? C J Q N R O J [ D E c Q Q i D _ N M E N V O J S [ O K K S I ] I Z M V C M E G N C b ` X O I > W C N I O Q Q O O a K S H K Q O E O Q K H S K a O O Q Q K U W Q S A K P L Z S O H K L _ C X K _ X F R A V N D N U g W S N 9 @ 7 C Y \ R K V f P ] \ G P G R K F V N L X S [ a B T = X b E [ V S 9 D K P P \ ; R I J R ^ ] I _ P U P _ I ] ^ R J I R ; \ F C T P F \ C I ? ` U A T I F M ; Q O ^ F A E I W e U S D A C V Z M B W N H ? = ^ J R T X e M [ F A O ; @ G U M = O I J I N W T O G ? b ^ > S S P K N = F T J S F = J R M R J = F S J T F = N K G ] = P L \ P R Q Q M M R < R Q J f X ` X I Z O Z I X ` X f J Q R < R S T J J T G Y Z B U R Q L [ Q U S I C ` ` O Z \ ^ Y N V J Q F ? F @ S V T G O B S U b E N N f Q T @ N e ] V K F Q I f J J W R F B G _ I M X _ W S R K [ ] ; > O K V G U L U G V K O > ; ] [ K R b E K I J [ W Q Q H J H U V L V G d E J N W R F U W D : U E Y a \ R X M G N K Q D E P P P X A U L O Z P X _ O = J J Q G P Q < _ I B G V m ; H [ H I ^ E L a M N a V P ? J ? P V a N M a L E ^ I N R R V P R N P N O L R W \ _ W I B ? L Q Y P O C V b K d V G U Q S C S X C T \ R H M V U N I H M C S b M O P U L T G D I T I H Q ; K 8 I b ? Z I L G F W L Q U [ b < C T C < b [ U Q L W F G L H P F S R L M @ Z H N J Q M K L Q ^ D Y P S H Y V < > ` I M @ O O J \ M W O Q L I ] Z Z H K P K U _ I K @ [ Q R H O L H T \ [ L m H O B L R I N E E 7 V N K P ? U O M Q F Q M O U ? P K N V 7 E S U G P S \ K b U S I R U E U R L D Q P W U G L Z 9 R R K R R 9 Z L G U W P Q D = < K J P M R K R J T U @ O K O a I M Q 9 ] U M X i G \ ` G T B R U G K Q R J V V U K U U U K U V V J R Q K G U ? Z X T V O C ^ L L T ? M U M 8 Q W E M Z U [ X J c a J X J a c J X [ U Z M E W K Y O [ H R U O R @ T L b F @ c b M < H R S Y [ U M ] _ S K W Q O M T I ] P C Z O H Z M i M Z H O Z C P ] I T M Q H K = M 6 R b J K P S V J L S S L R M L K T G P B T 9 C 9 T B P G T K L M R L B N b X F \ L S L U J ] L I K B V Z ] T N \ ] I C J O Z Z S [ M N 1 N C [ _ A H @ Z a _ v _ a Z @ H A _ [ C N 1 D ? Q P H M G ] ` Z D V R P N M I G G T V E V D W U V e P e V U W D V E V T G G M H K P i T M A Q W k @ A = @ [ N H P N N [ X K [ Y M K K F : Z ] G > K R F B P M [ ~!9!~!9 ~ [ M P B F R K > G V O ; T [ 5 I I Q L Y K F < = M U D K T O V W O f I S S ? S S I f O W V O T K D J C G B ] Y = M R Q J H X N F R I M W M h A E _ Q M Y M E ^ P Q Q S V F V ] M U P ~" $~&+$~"  ~ P U M ] V F V S O ] X U > M c V \ a W < S M F Y H A S Z K U N d J Q P ] J ] P Q J d N U K Z S A L J R K O Z ] ` E O B D A K K E N T J G W M Q D U W E D K U V Z F T M M P L I j k!2$~+L/E+L$~!2 k j I L P M M T [ 8 G T > X J O ^ P Y ] I K ] U ^ W ? ? \ F R G K X [ D S D [ X K G R F \ ? ? W J I P I F I a ^ R X J I V T B \ 9 I [ ] k L N S P D L L Y M P O L U = V @ P R : ~!~&-/<4~/<&-!~ ~ : R P @ V = U Y F D E J T V K U D N = ] B F ` Y T \ K D J Z I K T h z ~ z h T K I Z J D K \ T = T d > L M O V U W 5 ? e [ > J S G J ? D c P N U G R N V E M Z T T M M P L I j k!2$~+L/E+L$~!2 k j I L P M M T E U Y I c @ T P R G A R = X W P V a F N M N ` N J g! " "~" !  g J N ` N M N F a X Z d < @ B G X P I L E X R N = I @ I U F U E a M J W W E C C U H S V F V ] M U P ~" $~&+$~"  ~ P U M ] V F V S M D V Q F M R X _ \ J Y D N T L I ? K @ [ F D C s! #e(#+ (##e!  s C D F [ @ K ? ] [ O W T N 3 G D M X N H Z V Y K R K Y V Z H N X M D G 3 D J E E G > K R F B P M [ ~!9!~!9 ~ [ M P B F R K > G R L \ ` G V N H W Y > ? [ X X X I J Q F Y W O J ~" ( 4H;~4H( "  ~ J O W Y F Q J N R C V \ P d O V M L B K I Q Z ^ W ^ Z Q I K B L M V O d D O O I 1 N C [ _ A H @ Z a _ v _ a Z @ H A _ [ C N 1 W T E S J E M Q Z R L V S O T Y P ? T L X S Q T ~"~+ ;~E~;~+ "~ ~ T Q S X L T ? R G P D ] I S A G ^ Z a > U V O A L A O V U > a Z ^ G A S [ S M T M T I ] P C Z O H Z M i M Z H O Z C P ] I T M J I P O K T N R V P M D K 9 B O R J Q F Y W O J ~" ( 4H;~4H( "  ~ J O W Y F Q J T X J P P S N F J O Q I T K P K b ] b K P K T I Q O J F N T S R Y U G K Q R J V V U K U U U K U V V J R Q K G U D X A N O K [ L O H > R J [ X F @ ? K @ [ F D C s! #e(#+ (##e!  s C D F [ @ K ? V L A X K F O R P ` S D O 8 Q E U O U E Q 8 O D S ` P R O N 6 M I E 7 V N K P ? U O M Q F Q M O U ? P K N V 7 E C ^ ] S H U E ? X K D N [ S N 9 R a F N M N ` N J g! " "~" !  g J N ` N M N F a ` Z K Q > R F a U P U Z I U ] I N S N I ] U I Z U P U a F I F H @ L G F W L Q U [ b < C T C < b [ U Q L W F G L P I E P I M M O F F T V = V \ N Q T \ K D J Z I K T h z ~ z h T K I Z J D K \ T B G D a @ W S f X \ V B L B B J M P M J B B L B V \ X f S U _ H Y I ^ E L a M N a V P ? J ? P V a N M a L E ^ I K e D \ E P S Z F M P [ D U Q 8 A W ? ? \ F R G K X [ D S D [ X K G R F \ ? ? W O U R L H @ U T A J ? J Z T E b v ~ v b E T Z J ? J A T U Y ` S T R K [ ] ; > O K V G U L U G V K O > ; ] [ K R S 5 L = Y @ D Q ^ W d A Z K O E S A S Z K U N d J Q P ] J ] P Q J d N U K Z S A V G Q U \ S Q O P R L I Z U x ~!~"%!~ ~ x U Z I L R P O Q M A g Z R < R Q J f X ` X I Z O Z I X ` X f J Q R < R D F R P Y J D R F S V T P T B U ] D K T O V W O f I S S ? S S I f O W V O T K D I U ` D a U H ? V D L E P M! "~&{) &{"~!  M P E L D V ? H ` \ M V K J V M Q D T X M O i O K N W P G ] H \ A I D U K D J L [ Q ] Y \ > < D C A D B G G T V E V D W U V e P e V U W D V E V T G G \ O C U H U \ A P \ W G O ~!~&~0F6 0F&~!~ ~ O G W \ P A \ \ O R T T V N S U I U F I @ H M M X Z H N Z G C M ] G M @ E K < E K M J ` P V V ^ O : B L R M L K T G P B T 9 C 9 T B P G T K L M R L W B G N I D U R L O Q R E x" ) 6/> 6/) "  x E R Q O L R U Q C I T ] Z K D _ Y I _ [ I M S M H c F F B L F J O D R C H J M b ] 5 c S M D ` I M ? B W E M Z U [ X J c a J X J a c J X [ U Z M E W Q A O J b 4 \ A P \ W G O ~!~&~0F6 0F&~!~ ~ O G W \ P A \ U D J O [ C S c ` H ] J T X U \ Z W O G N ] Q K F D T D S N _ R B T Q K R M b W T C X ^ D Q P W U G L Z 9 R R K R R 9 Z L G U W P Q D @ W R U I U H ? V D L E P M! "~&{) &{"~!  M P E L D V ? H S V I K U a H T R J [ Z O F W P [ : H F T P O W E G L U ; Y E Q Z U [ N G X H P C ^ B J I a W H \ J K P I Q L C _ I I Z R _ M U Z T A ? O M U I D Q O P R L I Z U x ~!~"%!~ ~ x U Z I L R P O Q S G X F U F H M Z U \ ] N d Z S U J b R M N N N N X I R X T V K L T B I X N I D O R L R \ T U P c G X I L S P > Z T D O R X ^ J F G M O : R C M V U T A J ? J Z T E b v ~ v b E T Z J ? J A T U _ G C ? B a P J F S D M \ P B F R L Q X R M D L P U N E c H e N G M I Y F G < L R K E ? W P U D G J P ? [ O H I C X L E H T C P Y I J \ e P H K T S f X \ V B L B B J M P M J B B L B V \ X f S L < D O P E C U I E M M T Y F U X L R J Q X e [ A O G E [ F > O C C @ H R : J J J F @ F @ _ T b H N L M L R O C _ R U V ` M M E F A @ J D F F Q j F a U P U Z I U ] I N S N I ] U I Z U P U a F H P R K K B S O O \ S ] V > [ S @ S G W U I [ W i ^ N G D L W I O Z b B I J C ? V S N C T D N N @ T C Y j J < E e S R [ S B ` ` \ W R > V J P J N O R P ` S D O 8 Q E U O U E Q 8 O D S ` P R O Q E S L I U I _ X A L R T Q Y O ` V Y W L Q 8 R ? Q ] V R J F R O J C R E M 8 U W Y B = H \ M M [ M W K N X R X W M _ j Y J W R 4 > P X S = S F U N F J O Q I T K P K b ] b K P K T I Q O J F N X N K O G 9 Z b O T G B C P _ V \ g I S J J J A W X [ = S ? D ` I N K P R I L K X S V K c P T T M W K D G Y H X U I Y 5 H G N F N R S L J P W < Y S A G ^ Z a > U V O A L A O V U > a Z ^ G A S D [ L M R X W M K ^ U P P 8 ? < > Q _ E L B G W [ Q L e S I F ^ R R F E A [ R U \ N T I L E I P G X F U A T T I X E ] O N ] G > G \ P O : H g : : d O V M L B K I Q Z ^ W ^ Z Q I K B L M V O d : Q F R P Q ; [ D K c A H _ [ I X N E I ; Q N O 3 Y D Q S A E M N V a X S N Y a E K P P Q ? Y I Q Q S L F \ H B M W O M Q Z N E Z T E K ? \ Y Q ; 3 G D M X N H Z V Y K R K Y V Z H N X M D G 3 a J G F K M X R J G M R L F P @ Z M K e K T Q 9 C Q R J S H U J L < \ Q _ E Y a P L G P G U L O L P J N L H F A P Q ^ L Q g L Z R K J K K O Q ; : G T L T H ] I I < U [ b M D a F T \ ? Y X W _ T R [ I = G S b C > [ V K P N L P ? H K C U P ] K N O = I Q [ A N ? E ^ L L D G ] Q V C = S V U R S M O > O X W Y O S I N [ T m X C J E P K L J < > O O @ N _ K a L Z A O R Q V J ] N F X E 1 ] ? ` O H O T I B V Q S M D L > X N U U U N N D U < B O M S U S P h a T j Z L G C D R J ^ G R M _ H W ^ L E L H T X S J P Z > @ I J H \ d D H K S J U J P Q F S K < : Y X O Q R N X X O ] c C F S E Q A P P O M P F R M d V T _ T [ S [ M B U H B K \ H Z Q X P W J < [ N J ^ N \ B U O Q P O O O J Q G K P O O M M V V [ L H K Q O 3 J J I > b T d A V L O \ \ E E a G < ^ A O X \ O S K N h D O I E P \ D I b S V V P O K J a b ] R ` H W I Z E S J N I K E Q V T N N Y c M P M @ M M Q O I F V E @ T ] W X I D P D X A H L K P B \ b S _ F \ L K C G 8 P ] R Y V Z ` J V T [ R ] J N R S ^ S A M ? F E 9 H @ J M H L C V S W U < O I B ^ X C a C U 9 = Y V Z G G