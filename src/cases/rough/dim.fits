SIMPLE  =                    T                                                  BITPIX  =                   16                                                  NAXIS   =                    2                                                  NAXIS1  =                   96                                                  NAXIS2  =                   72                                                  EXPTIME =                   60                                                  DATE-OBS= '2027-01-06T21:03:15'                                                 END                                                                                                                                                                                                                                                                                                                                                                                                                                                                                                                                                                                                                                                                                                                                                                                                                                                                                                                                                                                                                                                                                                                                                                                                                                                                                                                                                                                                                                                                                                                                                                                                                                                                                                                                                                                                                                                                                                                                                                                                                                                                                                                                                                                                                                                                                                                                                                                                              Z I F E L I I K S R D _ M G O a U N S K C X b ` R Q U N M B N E H V K M T I K J J J W T K A T Q J L _ L Z L W P B O I ` X P N J I O K T K E F S Z M B S J J T W ^ ` H > O O D K R B O J J M O N N S E N C Q P M ^ O C H H G C R P Q L O V P G V T N O X O W S [ ` S L Q J H P N _ E M J _ Y g N V L K D W T ^ L P M J P Z L K N S I R T J [ M O F S J J K M O C Q N @ S E R K K R C ] S N J K T I G ^ X T L O V R O K ] ] X F J K D J W S I Q D [ G R G M D S V O P O V N V : J L F S R \ G W U I T Y L ^ F L J J H P W a D M R = K E N F ] D S L R ? R c Z U ` [ W = Q I Q I S Q @ [ H H W V Y D Y K O Q I D T [ O e M K N G ] N L N M H Q R Z C I V R E I X N K U I O J 6 P J D W M Y [ \ N H Q I S U U X W M Q Y A J Q M R F K \ A V Y H K ^ V ` \ U G X R \ E L W H O R I N L M R _ > A M Y Y V K K W S C E V O P ] I V M R N N S O U O Q \ L T R U X A U C I I U D R L I W N E L Q I D L N S L J Q O C P Q b K U I P M M Q M D A N F K O Q H T E W I W T R P P P S @ J P K P @ N G U O O G G Q R P X Z Q W Z Z Q O [ S = S I T = S G J J P T H K M R ] ^ X J > X I H X Z Q Z O V c L U O Z V Q _ I H Y G I P S G > K P N = K I M K F P I Y N K X U I U H N d Q W V Z H Z H H F Y Q ^ K M V R L L T U W D O L Y I \ W ] J I R Z T Y S W M W R G F N Q G H [ W J T M A W J Q Z L R @ S ] X U Z W H V J J R E M R L M P J L W S \ L Q N W L R Q E D H L O K P G T J Y W T V O W I P ] N G T M K M N C ? g @ W U L M V O R P O I B R P J E Q K E Q T V E N O R N D P S Q I V M T U G \ V G G P R K N _ ] W P @ K X V _ X L P P N L H O I T U L G M C M X L F Y Z S \ A N P P S U V E L U ^ O S L L [ a P L I M D Q @ P I Q U V D H G T C B = Y O J H T J V P M I U Q C O L [ O G L V P Q K O H I J Y N W M [ P U K X b U U [ G Z S T Z S E G W V U V Q A S H _ I T I I T G P Q F Z F E I T V R _ G C S T L G G R P J R L Q H J L Z Z L I I O H T E N I T K V K E S K M Z H H N U K R R R P V X R S S J [ I P R J Q N U M X S [ C X J ] ` N W ] b F E H V N L M @ K K N S J I J W O = L U D S J T R M I C J T H I ^ N H M Y O J N T Q H U ? M 9 N J G M O P A H B \ Q C Y M O K E Q D F [ E W T G @ J ? Y S P L K [ N ` L S E P E K Q Y I S Z E J P N P J T X S Q B Q ` P G J N f G N I M U K P O J I D M I b K S > ` S L O @ B U N S K S M M M P I Q F N M J I Z F I c [ M ^ [ L P R Z J U X L L P H O C F _ K = Y S O \ L O H Q J S P U V N @ J Y ] k m i P Q F N J H F D Q X K S T G P C P G V F L F T J N [ N H R M M R V O Y v ~ ~ j Z P J K N J R G I P H W L A K @ J S U M O O I G S T X O Z T W R L V F Q J F N \ K D N A F I < N F N R L W q! !x!; ~ X U R A V M K a R B S \ P P E X U I L O O Q B V L U M W V J M U d ~!~"x" !  p M F S U M K T U T R D F [ U V L D J I R Z N M Q X B 9 L P R M [ C V ] O O O V J R G P H K T K X O C Q o!P#~%~$ !~ ~ W P K U R X U I E S P V Z X G G R I X T G N R > J T O ; M T Z q!~$R'M& "_ ~ N U Q O P O N K T I O X T G P I H L Z E D D Z M J P D U N S J R [ I R W Q T V H S D Q O \ Q V R P S X ~"e'~+ (8#" ~ U Z B O N J E F Z T N T Y J X U M J N T Y L P ^ P W \ P K c Y ~" &~+~)~#~!  O C F T S R X S L W I O T J [ A P Q N S P Z S U P S Z Q I X J M Y < H S T E R O d G H S ` O A Q D G Y ~"&&~*D'~"~ ~ I Y I R U E W N E [ [ _ = X U O J Q P P P K W I O R C G ` J S y!~%D(d' "~ ~ S M D Z O Y B O K D S K U N O F R M Y C O T T T h u k [ Q A A J Z I V F K Q K N Q [ L K R V G S Q L U X! # $4#~!z y U Q P b ; X Z M M R Y F J < H E T A C X H I L F G U V J R O Q ^ ~" #&"}!* l O L R F T \ L S > M K K Q E O U T [ D W F Z E ~! " !~!  i N G U ? Z V T J E @ N R R G U Q J W A E P R g h! !7!  ~ G R _ L M N P U S _ P Q D L T K S [ \ P Q ] Y R M L M E X P H E P \ ~ ~ ~ p O N T I Q ? @ F Z O F L R E F O E a I > ^ c P u! # & %~"~ ~ X O P P L 8 I M W \ U V U V [ P Y U L T G Y H S i c T b F Q T P [ Q O L Q P I D K M 8 S ^ \ K S H S D F J W F C Y P F W U D [ h ^ K Y L Z N S T [ _ X L N T B J K R R P O S @ P L a!~%^*~* $|!9 ` Z ] F D L Z U R P J O J O S S R P U J b R M P F M H Y ^ G L L B Q N O G @ J Q M R G S S H B U V V O N [ X J O F D O _ J P J I P A L A V I K H J Y J P P U U G N L P U M T Z A S l!l$~)2(~$ !  Q H C H T G H K = S G \ K D G D U O = N X F G F I V Y \ V U U \ Q Y W L Q L A O P C T X R R Q Z I E R O N U G L ` U N T O N P L P Q \ P N V Q L [ N P U U M R A L L K R J @ L J H ] ~" $ #~!~ ~ L Z V O @ G E = ] L M W T O S M Q N P G U M < O F H ` K P N C \ V W Q W Z N T ` R K R Z O C W K G L H > C ` E M J L V K P Y W N E L J R O T L [ Q F M P a U L ^ L X [ K R J P F M O h ~! !  ~ f O [ Q P N R ? N I U G B N T \ @ U G P R @ K E R A \ K N T N S S ] H H N S N < S ` J E J F S S N L H Q F Q R Y ^ D @ Z I C H P Q G K G B O M Y J T N M T H C X S L V X f Q _ J Q O L Y V a c X C W J K K R ? L \ I N Y K P U M H V X F X X U Z B Z X X R K R Q D D M R O U R N E M F N R Y S B V I M S U B U T T C P R W E O K W L Q H @ J < M Y a M Q S B F N O W R C K Q R ? K S F ] O V F H C Q T O Z M \ _ X ^ L M f E P g K U L T O M K O Q Q P J U S N P R N D ^ Q P H J N [ L O I M Q V W X K P N W L b X P U N Z H R O Q M e Q O O Z K P T L U Z ] F M Q O V B S [ W M L < L U L R L D \ W N H Y F K Y S N X K N Q J G F X ] E = W O L Z A X N M I N K I ^ M N X _ U M S R E [ Q T Q F W ` W S I P O M N Z U L E J S T U P \ Y Q T X ^ W > O A X I R S B P D W H P P R V G K U X [ L C K P S V S Q R R R > E > T V T N Z M F [ H L S H M J O ] ^ V R E P I < U K a K B Q B N > B P Q L F T N L M J Z F E R U I Z S O P J W V F S G K W O O R R R U Y M A > L V O Y < ^ F W R [ Y V C K ` E U U N _ N O L Q N M R T K G N C G O T [ K J I J P O M L R L P V Q L L D R R A T O F T I H E T K S F Q Z J G M \ S W D S Z I U O < R X P Q \ W L @ Q N A \ D F M I L E S W P ] D \ \ C V S H K O T R T Q N I K D F K V C M Z a T K K R a D R Z S J R J P G O ; E L K W a V b = Q R S ^ N A E S U K P F = U G V O G K M Q U I ] F H Q M D Y @ _ H N R T W L Z L X Q Y H Q R D J N O U R X N S L Y I A K K P D R P I Q M L J K O R L F @ C f Q ] X T S I O G > Z I T V F Q [ G L Y F G P R ^ V T S Q M W > W J Q K O L N W I K Q Q Y Q [ U L ^ I Q [ T _ N ? Y R N D J E ? > W D S W X I N H [ N T Q M O O K L R A R R U T H J T Z N J H M ? R ; B Q M Y Z 9 I ` M Q \ D Q U N P Q G \ H Y K [ ^ T B E S U P U U Z E N K H ` ^ F X _ S V U Y N X D T X R S L M M D S M X N L N B M P Z V Q N N Q X D I O L M X J L R G ? V B O ] P P T L Z P X R K L W T M G H N A O S A E = W I Z F S M Z P R L O V \ S I \ S W F T G R T N C M H L D @ M M P U N T L F Y Q M Z N M L Q ] Q R C G Q W C _ J T P W O X H M H F M I D I M S P Q K H P O P S V L M V W N A Q C N W U R Z B Q L L J Q [ R O Z L Q c L K > P K P K U F > O W K U L R < H J O c R L b V Q U Z C Q B H T I H N a O M I M 7 S R S K M O X Q X K G H U P C M Q Y F e Y O I G K Q H ` ? ] M L [ S K K C V T X [ J B Y N W \ M _ U H J U X J L D N ] R K B L X J 1 H R Q P C K R J T T K ? N B G G K L O J K X M L K 7 R K M W L K Q [ O K Z Q L U M Y J T Y P b Q Q O J T L H C L M I [ Y K F V T B B F D L H ^ R Q P N U V H Y O @ b E F > R ] E [ U G Q K K K S P V B C @ A K H W ] L L K K R B S W N V I Z R O J M X I J R V = N P B D O Q O J M I O F J F R N Z X T Z U b Q a J Z F E A W R H T Z Q f I O P Q [ F U E R R \ V ] L L I X > \ T M X H L O Q T W M B K N E G P H Q L I R A R T O O R [ R R E R H F R N P D L F N P G [ T E K R U Y L [ U I P L ] N [ S U H H P T T Q S Q O R Y B N O I H O E N P [ ] Q U Q a P F J H Q E I S B P P S B F U R U J K T A X S M S Q Y \ U M K F \ P P [ P U J R S N J G P W N N Y G Z R R K V X U O M A M W T T Z W R M Z P ; J P K M K U U W R B L U W O M V H Q K D L L ] G E \ B W M V D = M V U ] C L B K P M I C Q ; G O S P M J W ] W ] E Q H = N F K X W ] 9 B D N J W Z S G T ^ O Q R U G [ T N M N N M \ T H L K J N E W G E L E J R V M H I N V S B O b N F M K T [ K C R > V P L P M H Q R P F M F F V S M W R R X U J A L Y R H > O B Z M \ M \ E R H L K M U D Q \ E E M S W R W S V R _ F I T E G V V V M I D B I V L _ ^ Y P M Z P O V T P ; Y Q L Y J R P b I L R F Q ^ h F V P X N S H @ N Z ? K Q O R W N F U Q > S X J W N _ X B R Q P _ I R K J H Y C N N J ` N R R Y V Z 9 D W S U Q F V @ \ N ^ K Q E ] L ] H W ] F J L \ P U U P I a G P W Q E P P T D Q E T _ Q L O V I P W @ V < S H F P D J \ D J X B R d > S J N B G c R V U P A J P T I 7 V D P P I V Q T F K M Q M V N W I U O P S B 9 _ V W N U Y J C G S O R _ R [ _ S W J > T Q M K R V W E S U B L Z V Y U N U Q Q M H Q J B R R K ] W J G V P M > L Q c Y ` [ H O S @ O \ P W P R ? K Q J I N G R X N Q L O J L W I _ P E L D U G H N R L R U J I P S > V O Q j ~ y ^ U W P M D I J R S g U C O L P O R D F P P K E Y K V P A N L V F J Q L T R K F T I q L N F K O W S M G C M P H c S A B I S S P O M K T V H P V H @ _ L U O I F V N O S V [ Y N D H K T ~!<" !~!  x Q H S N Y N P D e T K Q G L ] E N Y N \ I P K E N P P F R D > W L R @ O S = H G D \ Q K I O K Q X T Q W V S G S W d M E ` B R Q U U S W V W J T X ? H L T ? Q W L J Q K H T J V G X!?#~' %~"~ ~ T G P V N U O I N V Q Y I J I N \ M S D T J R H Q Y Z F Q U U T J C H R E M M @ ] T S O _ T S D H Y \ ? E O K V W G J @ M h L ` N H F V Y J S W S N Y ` Y N Z ; 7 P M K V E J F X x" & +<)~$ !  g L G Z T T R S I U Q H F L V U [ J L I ; N D G d H R Y X Y L O F K J M \ R V P U Z J Q W N T ] Z O J J Q = B 9 f L P L K K T M O R R R P Z U G H Q X J F Z V P S X R I H M H J = |!`% ) ( #`!  ` K N L D N H N G Z V H F O F O X J V b ^ ; L U D I T Z I H Y : S U T O F w ~ u W Y N T V H N W W B L F L R Z P S R S U Z O G d U O P R O Y E T J ] U P F E H X I M I N E ^ N ^ Y X ~" #~# !q { Z \ J I E U H Z N T V H R T T K Z K N b I Q J : V I C X W F @ H U M @ _ ~!>" !~ ~ a H E L K G L R V O N M H ^ R T T D N Q H X W W S V H N F P K E K P R [ R Q O Q T M V P K S G L J n ~ ~!  } N I A H L P S O B P @ K E [ O S @ F S R G N I K A W I V U B F U O F ? H k! $ &~%~"o ~ ^ M G R P C K Q K X S Q T N ] T G L L T W S @ U ^ H P B K P W O Q B I G U L K J J Q P S W T V V S ^ e c X A U I : C G K O X K W Y H J X Z T : T = a N < R ] J M K S O ` D L M O L v" & +U)~$ !  R _ G M O H P B D K P J I O K J R O M E M [ E U H T B V W Q T E R ` D K ] L [ U J P X X M ` Z K G X P J D S P Q X I T W : R Y K B R D J Q M R M ? G P R R H ] M ^ Z N P L [ V Z W m!P% )I'~# !  g E S B I J U G G N Z O O A H R Q P A Y Q L P [ ] P ^ S Y Y H L T ^ G I N P W J C I R M A D J X M M V ? I P X W ? T H S ` J K N D Q H X L F N D Z T L ^ L N V L P M = W U Q S Z ` \ ~" #~#"!n ~ U U X Y M R C W G [ H [ V O G L Q B N P F G X _ n X _ L [ R C M H T O O K C U J T ] P B Q K Q X W Q N J W [ ] Q X H O B S O N S P V U [ G N ? N N Q B L F S J Q R @ H Z : K V @ R U U ~!  ~ z [ Y H H V [ A L O F J M L J : T R K V Q L R M ~! !l!P ~ g L J O Z B M T Q L V [ R S [ N F J O G W T b Q D a ? Z _ N H X H R V W O I Z I P K I ] S V S G J J ? K V S Y S W U N E P X Z T O W O S M M N J W S Q S I C W U J K N j L I B G L [ n!L#~%~$~!~ } O O E U @ \ T I H M [ H B T A L U Q Q Q O N < V J X T J [ U M P F U D V M ? J P O C M V Q V P ? R L J R \ G V M = F J I ^ W M S L X K A K H C E W R D X U I K U = O S T [ C Z V O |"A' + (X#  ~ S I H V K ^ J ] D N C Q Z E U [ K F \ N U T S ? G G > A P M R b G I Q F J L Q T T Y a U E \ h \ Q ; W J P Q X V L D V b R J L J @ Y J O U W X I I Z I S Q ` M J K U [ Q L Y C P ` ~" &B* 'o#  ~ E \ N ] K B U M W Z M W T U ` N N [ U C F I 7 [ I U L M S N E M R G M ? I I Q M \ T U Y Z W : Q ; H \ L O Q [ H G J A G W N Y N P Y [ C L L R U V K P G P F H ? S U Q V G R X K T q!-# $|#Q!P u J L M W Z T C c S A I S O Y \ W L E R Y I Q R Y V G Y U V K U T T V E N O K M Y M H Q T N ` T R K H G K S 8 L a H \ N P E K J [ ] H B Z S Q Q Q G K I \ P [ M _ [ M Z Y H \ K W = V u ~! !  t Z Z K H K Q Q U Q L K S J L P Q M I M ^ N R P ` R I R O I A O G Q O S Q G F G X P J V A Q J M R O E V E U M R N M T D C S J H L G D M Y [ Y M Y M E H Q A a U C W D M P X K L S E M X T R k R H V S U H P P P Y Q S K O K F L ? T \ Q P C P K X W S \ @ Q I T M G I I Q a N T M S R U T P H R Z S b ? H \ V X I O T P J E V N M E N W F N G L U K G Q T J Z I Q M U < G K \ [ L R B Q J T Q e N C O L T M R L I B J R N J P @ S S T O G N O S S ; L K R C L M ] I C E T e N Z O \ @ D V E M Q M T G J [ A ; K O [ U T K I P L L E S Z K e X N [ Y O ; N V O D I N B Q \ G V T \ G P [ Y Y Q V V S _ Y F U H R N U R S S I E Z L Q M Q X [ L ] U ^ H W M O T \ L A Q R Q W O \ R a N Z R R L J T L A F B F B Q M B J O S H K V B S ? R D P K P L G V G K V W U E Q ^ B W K W N H H L I F U U b P H T J H O I P T V U Y M Q Y O V J C M a I V Z O Z Z P S U E V X ^ L R A X H K \ X R H G G ? S R A S Q L R N C Q [ T J R K < J M R Q ` X R U ^ O M H H Q N U U S S C N S D V P R P K @ P M W W N P F W V F H A K O W H Q L N O E S R R G Z @ X P F G P O H ; Q J R W H X Q @ Y B P Y N X N R S Q J P P G W [ E U Y F I K U G Q ^ P M U Y P < R K N U F J \ X N ] C O e B J Q D F T R K R U Z P ` N M K M W O P O F V O N N M Z R d S W J P G Y I M K J R F N J J F ] P U W R O E N I U J E F Q T M M e J H A X ? U ^ S Q T Z H F N Z I T V Q > T 7 Z F Y L J J J O N I R L H F ] U N O ? S Q M R K P b T Q S M ] \ H ] L Z H L H ? J M U T O S O Q T G Q Q O > \ 9 T J M S C M H : S O = O M ] O G K C Q E = V S S U ^ I 4 C H G R K V V D c Q I X _ W [ L D P V J U I H B W J T K J > T T Q L @ _ V T N L U O S U R [ Q H H U N U [ O U L K R V R W ? H [ S T N E E K D Z U M Q H K W K [ R G M I M _ ] K B Q W Z < > K Z X Q N M Q L ^ W \ H [ O Q J V 9 P Z R Q O Q T P O R Q T N Q K B P D L W S S O C Q H K C J L G G M R U T P A O W G ` P H V M O Z @ K S T O V G H ] N L E S R < J W Q N I M W I M M F G Z U E Q F U P G Q Y G ^ _ P P N T Y S J C P L C E U T C Z U L M R Q > G Y O R K U E S M L P N P I M @ L L < P U S \ \ ^ P D N M Q N R V A V N O D D O A V R B Y O B P W R I R T R U I O M L C ] N [ R R F W S M N J Q ^ S Q I L X U N G T L B Q N Z G M F N O ] ] K J G N J P L S M [ ` F X [ N K H ; Q S P > R V Q M Q O K F V T H T D F R W M T W _ S X U I @ I T < K K O O ^ M Y X R W E H K R T D I C N Q < O A Q S W S M S O X R O I L T M G H K I P R U P ` T M Q C N L U I Q R K H M R F 8 P U Q K @ Q L X P @ L I W T [ G M V Q L S S Q M P R W I \ L Q K G O S \ U U S V N N P V V X Z T B < S N I W P O M [ O N K C ` D M Z J Y S T P V R T F L J B G O G I S M Q Q V S Q K [ J N G P P U U H Q T U H C c E N W Y _ Q B V K U R S K [ F Z Y R A \ P O f