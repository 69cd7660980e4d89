SIMPLE  =                    T                                                  BITPIX  =                   16                                                  NAXIS   =                    2                                                  NAXIS1  =                   96                                                  NAXIS2  =                   72                                                  EXPTIME =                   60                                                  DATE-OBS= '2027-01-06T21:02:10'                                                 END                                                                                                                                                                                                                                                                                                                                                                                                                                                                                                                                                                                                                                                                                                                                                                                                                                                                                                                                                                                                                                                                                                                                                                                                                                                                                                                                                                                                                                                                                                                                                                                                                                                                                                                                                                                                                                                                                                                                                                                                                                                                                                                                                                                                                                                                                                                                                                                                              X W _ W F P H G S ` P P K T O P K M J Y F L [ P T O b G B N \ K \ T I E J H E Q U J M \ T J E V Q R F O R W L X X V U ] L S K M T _ W O < G _ L M X K R G Y E I M U \ O N M K Y G Z O H P ] R K b F E Z U L C F S G Y K N R X < _ P a O S F P F L ^ ? O T M K U H C W L L @ S K R T K M R Q A R I V F L R M N G I Q U O V R Z L i H S Y K H R N K D L O = P F Q Y N Q G B S ] W \ S M T J O > M X O R \ G B L K G V V J U N ] [ U T M G O L Y ^ I H \ P U Q C h L L N = S J N H K M W I V F R < Z K ] I G T V I U U R P X ? R N R [ Q J S X A P X O I J O V ^ T Q W X @ I L O U L G W L M Q K L I M P M Q J G N X P Z M J O D W U R T E L c S Q I M Z C L U R N P A P X I F [ K M Q [ d Q G W I E G _ L G J P Y V M I Q P L L I K N O N U S F > X N Y M e W N R H Q T I J H ` Q X V P L W b L O M K I X Q C H [ H M A _ G K F M R I Q W O T J H W I J X L I R f Y P L Y ] Q L O R Q W F V X < K I P ? Q L H P P = I S Q I E [ N X R D O R ? \ [ H O H ] Z Q B U _ ] G T F _ S M L E L V @ U W N \ P B H @ C G S M H N G S S N M L K B O X L S T S P G M O [ C E I Y C W a G Z I T S Z ] A U 9 P B J L M a L T O E ^ S S D O R J A A S H b \ N Z M W L U J J P R Y P F Q I Q N [ P M Z U E ] I U M Z \ X F G Q Q ^ V H O K T U W L P Q T [ J J _ c V M V N M J I @ \ N P K L Q 9 N M B K W P D P L K U O G I K @ Q E Q F Q N L D K C [ S G T U K P U F J K P S H Z P D K C N O S Z Q Q R E I K U F V R Q K U I I F M N C ? N S L B Y Y H R Z S V F A M J N V [ O J R C I T O A J R X K T H Z H R ] L ^ T K P A P P M T \ F J N O R L O U O O S @ E X R Z P V S E L T Y V W R M K U Y P S V L M G L G M V W U O S V F R C L K P _ I N D S W a F O [ C I N S P K E I X O J J P O ` U S F T M M A H G P B N I V G M V M S ^ O \ ] U P X I F T @ R O G Q X V W M E M F K S L R @ E S S S Z T M W I T U 8 H Z K b M S P L S D L [ E < J O A Q R S K F P O G E W c O K O ? I I U W B G C Q c O O Q M = X X T Z S K \ I [ L R J Z W W T L N \ P N W P H K Y V K R Q > O U P I c T T Q Y J Q M O H R G U [ H R N K T H S V V K ] F S N ] A W H L S ^ K S R K T V U W Q c U R L J S ^ M O N U I I K J O Y A O Y ^ O F P Y Z R U > W Q I L C M W P ] C J T G V M Y U M I K > T L : K S R U I O I K P X ^ @ J H Q R H P L U ] D J [ S B K J P Y \ T R V V D S L P O S P X V S X M H R M G A H S ^ V E I Y M N M Q ] K Q K O E I K X L G J E J I O [ Z R T [ M K ` v ~ ~ [ T I T \ N V M O P U Q Q U E T I Q W W Q G J X K W T ^ H S : O R N ] ~ ~ ~ v F M < M H N N V K U S J _ : > c W S J O M P N P J V S Q N N Z L ? L N Y G H F E O X Z K M R F T K J R U b ~!~"V" !  n O J R R K X K G ] Z A U _ B S H O M K E F ^ ] P 4 ^ C \ A T P W ~"f#~# !G ~ U ] A D M L J D U Q R U L W N W S O \ S Y U W Q V I ^ F X I D O O D Y _ G S [ H N ` J H Y W F H T X b n" & )H' "y ~ V F R P T V H [ 7 I C J M [ V V W S F H E C X G O I _ F V G L ~".'5, ){#~!  j J G N I Q A P Q [ C ; P K N D N E X D V W V R \ S K T T U K S N M I I K J M V P C Q ? L L G J L W _ ~#~+~2~-k$~!  d R ^ Y T P X S Q W O E R L V J _ S N P M R T R I O A D P J N ~#O+e2~/ & !I i H > O L U K G Q T X 9 [ O A L J F K T W O D Y X V J O C A W N R J M I \ G C E T R V S R S H D ^ L R ~#u+ 1 ,e$I!  ` F W U O M Z T W E R V J G B T X U E V Q G X V S T G L O b P ~"](X.T+m$~!  V G C = T \ H L @ X Y M I [ E P U G ? L N K M S | ~ ~ k J L P [ V Q U N P I L W O H N W N Z L L O D I d!~$~'~%~"  ~ W C U M T Q V V Q H S U R I U H G ; O = O O Q O R E K X J I E X! # % $ !~ ~ Z N T K S V K X U M E M Y V B F J W A O K D V ~!y"~"|!# u R A O J L F G L L N \ ^ K K H S X S _ I K I T ~! " !g ~ d Z M P H C Y [ O O S P V X L U c E T d \ O Z I U I M F A [ E J Q i ~! !  ~ O ] Y H E K N Y Z H S _ H Z W U H G T L N > V s!n% * ) $4!  P L B P L W O S P E T ] D S L I J D G H H \ ^ T e \ d R A P M ] T ] H F = N P Q Z R A X N O S R U Q H Z K W R L ] O J < K N I ^ M Z S X N M G P N I O k T O f S I Q Z N K @ P W I y"Z(~1~0y'B!~ m V U G M I I E I \ X D E D E W Z M R V Y X X T Q H J F R V N N K > E P P X ] S B Y C E [ M I P U ] 4 R M I J E K V M R R ^ K K 8 Z Y G M R P J I ] X [ Z Y S H B R S F C M S J V ~" '~/!. & !{ a X Q M > F K I g O J @ H J Q C ^ D N K M N I J W @ M P B N [ C K U M S G \ T P Q H D U H Y O I D X I T W P Q O L S N P S K V W F Y D M M L H H G H G N X \ B H I G H E J X S K N ^! #>&4%~"~ ~ P T [ O T U N G Y K L R H M D M O M T C I < V \ L H V L I V Q E C K S V B D 8 L O S V C O C P E W 9 I J N Q N H N K M F G K Q T _ X L ^ I J M E R K L J I V M C F O P Q J M Y K V H r! !z!\ ~ X ^ T ` O \ N D N V E R I M W L ] M G H \ Y [ M T @ Y K X O F P S U S Q E B A U G Z O ; O Q P S R d [ 6 P Q J U [ c [ G L A D ] Z Z T U V N W J Y I M Z E S O M H M [ Z M D B D H T W M S d h H J V I I Q I O O H W U X D ? f P T P W T E O R S T Q K L P X I M S Z M Q L W D X J Q P J N G R X \ U O Y V C R X K ? c T I A Y X T a Y I R E R J K I S Z J M B @ T M L Y M J U G G Y P L K i G M I Q U G O P W F ] a G H S L R a M L S X L X E M M I W I D V I 7 M T W O C S L E L J L ^ ^ V T V A U F M X C V R > R O U ^ M H O Q Q G R : T B W L E \ U 6 X O T I [ P Y ] P K N O Z U M C X M P M M E T M J E J P : V C U X f V Q N F R V ` M R P Q G J L W H ? P Q I O \ L D G H T Q F U N \ F T M [ L C D \ N S R U G M G ` W N P G G L J M J A Y P @ M S P O M N N F K \ H L R O S S G < S T V L T M Q E D K Y _ L P U D T M Q C N ] I W P Z P N K B O W R ` S I E Q L = I X B R X V W I K N O A Z P I E H L K N G V Z M [ P J N R J L P Z Q R V _ P W J ] U Q K c a G I O I W M H H T O R L W [ W J W @ R I B U S K V W S A M P L N I T V @ \ S S S J N U Q M N = L S U S F N E O Q T J O P L P ] Q N K K F ] P Q X Q ? R G R M M @ V B P Y U D R Q J R O L R [ F @ R L K D J H Z O O U Q F P O G O ] H P C V O Y N J J ? ] R N L G ] L M D P Q O P X L V G J Q E O E V O P E U P R T S C @ T G X [ N Q U M c e a K S F Z W O Q R S S M F M M O L Z N N W V K H ` : D \ = A Z S T N S Y H Q S H S < X M K C V O S I I C O D L X O 9 J X W L Q I M U U F O U T P K F V T A Q Q D K F V P Q M U O @ Y B L S ] U C R > O M M M H L Q B P K H A N K Q _ V S V X L P P J P S O R S O T G M T J Q N N G L Z = V X S L N X P H O F R \ O L H L Q < ^ D V N F B A D S J K M F Q K M S H L Q N B P P S L M J I K J Z V ; R L c H I V N T Y P \ O N X W Z N U T ^ G V U T U E Q I U G V Q M P J U G R V P V X V O R U R J G E M H P ? O S U N ^ T S E Q S 5 K Y N X I O U X E X O \ O X : V G D I R C L @ M P V W I > \ X P L U S F Q @ O D U O L D I S M K Y F Z K J J R V N K C H I N H V K K J E N O D P H S N N M B W @ 8 M Q \ P L X I J J G J B S M P U X G Q G W \ J T F U S Q M R Q M V G S P Q M L K S F O D X B X K I I O M I J Q F R R P J I D U E G S F X H O I Z U i J S [ A H X R Z Q Y W H \ O F C D T L B S N G K O [ C ^ K U J V F K O R M B U S S O M S H N Q O X M P D I S N R J X W Y X Q U G @ P I B I I J N J V M K T G S S D Q O I S ? K N K T T S N C H _ P U K X X X N B N W S K T R G E \ L B I S K N Q I V S J V H ? X 5 \ = ] N M L e T K I M Q O E D B a F P > B J O M Z I D Q O S Q L V [ ] U L L ] [ L R a H M E M W O I L \ K N S J a L W B M W O M M T A T B E R L K R N N M K = L c Q R W : _ R V R ] R N J R K P F Q X U X N W A K C U M T T W R G W T K P Q U F D D U H N Q D D K N \ K N a O S B F K R Q U F @ R ] R N > Q W R K \ X \ J M Q Z M W O = U O L F _ X D < H I H V [ Y _ P N D P P N O U R L Y c R T J G M N V S R T Q M T O I M Y N G I U N B W M Q G @ V W R E H L O M J T S N H [ F X V R K K Z E D P R Z I d I N [ a V M M U P D V M I W T U G O J Y S R Y ] N S E [ H H H P N P O E O M ` F J R J P L V Y G Q N U F U L 8 ? T N K N G I N Q O F Y R T A F Z C W L W M Y P I J E B D L G Q K S Q W G E I I O D > V C T V C H B Q M U G a F B Z J L V R L L \ I M J R G P T F Y T K Z E I K J T P D U I [ ? M K L M L R R U U X L 9 R S O W T P W P K \ J U L J [ R J L F U U L V P J V G ; _ Z 5 Q a X D K T L \ H I O R I R V P L R G Q @ M S ; R I M H I G R N K Z A U L L Q E L T R O R H T C N K [ = I V L V O O V M T O N P F J L R N P = G H L K P I V T W G R R I X E O T L G N W M W P X H E U U M B L N H M X S N S L H R Q Y D N I ^ S U A M U H R L W [ R J M L G ] F E e M E Q S K Y G D H M P P F ^ L J B J H W Q X P E Y N O < G V H M H J N X X I Z M F K J N P X J G E ` Y U P N T O S J R D X D K O N i J E V \ M X O M V M V L L H T P R K W C W I O H [ a N N H X N W ` G G T Z Y R I W a U F R @ E P C O E \ > S R L H O O P D R M > U O W D I N S Y E J G J P O H F E M K H F ? ; Y [ H X G H L F B N V N U V V B Q M V B S G M L S I M H B K E T @ G K J O M M G V ^ I I Q X M ] r ~ ~ } = S [ @ C H H 7 N ^ R I D R M U d L V S I M Q O ? B [ ? M N N Q U Z A M I X L W S N N I G S G Y _ Y A J M J E N O G D T I V L \ O J A T ^ O O 7 S H K O i V O X T O b F N H C U U S Q ~" #># !Q x \ P H L R L ` < Y I P L W N ` P Z V X P J H W A R U Z R L N P O F E [ [ T Y C R Q J Y X Q R X V V Y J K O Y M E L K N E C U T P W M Y L A Y L V Y B M U O ^ [ U I M U X @ L J S L p!~&4+@)}$#!  X P P S H R F Q = J U Z R I ; B F O W K L N U ^ I M S P X R M Y H F F C V O X N Y Q B T L O U L V [ S C P A C T H X M Q K M R ? N P H G X P D ` M R O H E \ I S E V K [ S L I K W ~"~*42!0 &}!P g ] R O X Q L G M N P X U O M R I = L H @ [ N C E H N U L T b P W E T K J O N ` S Y D A K Q T N J I K O C S I C X G M T C J ` T J V L V P M < L S C P K L Y V M M R G D V ; X F [ q"F( .~- %B!( k Q Y O P X S W W \ F ` X F Z P H H D N I F M J T S J X I O [ O S S O X a ~ ~ ~ s K S F P Q M L > X K Q E J K J H H \ 8 Q [ E J S F H N O Z [ R M N > D R 9 K K N J S P V R T D ] o! #9%~% "+ ~ c T T W H = P : K N U O I L \ _ \ Q R V G H O L K N ^ N L S U Q T C N N ~" #F"~!K ~ J W L a R X O K W J G N N M E L O @ W L Q L S Y B [ O 7 V ] M Z H X ^ X W T H N P X L < U M F U c ~!G!  ~ W Y T W K T W K > X _ J D H Z O U M Q T M H L Z O ] P B G R W K L C S L v!~&R+<)~$ !  f K W L R L F U O P L O R Y X R Z L O R Q J Y K P F B S U L k G R M F C Q U H V M O S M Q P T T V \ ^ V b H Z H c V V O P G D V B I M T F E F Q L U M Q S Q H \ W Z L B ] P S H e ~"~*o2~0 &~!N d S E X M \ Q T < O C N C J W a M T V S J J H P c X a O N J L O I Z O M L A < G W F F A R G I R J X _ H Q O O W V J Q V J V C U Y ? N N W A O ] R K K F R V F N J Q M E P F N Y b ~"a( / ,~%D!  c L M S K M Y D G Q U M Z P E U V O S X [ Y P G Z J X _ Y E E O O P D G > C T [ R _ b S W N ` H T T O 5 P W [ R M G S M C @ L R M \ ? O b C O S U > V _ W I H S W F Z X C E K G W p! # & % "& ~ = D K L W M L Q [ M Q T J P B P P ] C S W Y a q ~ d X M ] O J K N Z K N > L X ] H N C S G D U C Y G M I T W M C V W V U N \ K Q J P X L J T W \ ? Z A _ R Q V [ L Z = W f Z D K Y J [ ~! !  ~ V @ S U F O T O L S Q W H B X K Y V Y Q U L c ~!~"v" !  e @ U V \ M S c ] K T V \ V N ] P X C S A V C O ^ Q ^ E G [ ^ R [ T J H Q [ B F P Z _ S Z Q S E C M S S B N G K R T [ M H X ^ X a _ S \ Q P P L S N L J O S C P I M V G T R L T X N ~" &-)F' "~ ~ ^ R O O N O B S P Z L L M I J > L G P Y Q J U D G ? L D O V K Q Q G Z [ I < M U U ; I S T J O L D A G M X Y P O W F O L V J L S \ K O Z B N V R N R E D V P F Y O 3 ` J Q O U J X ~#~+F2 - % !  Y Z E W T N [ V P F S ] B W U [ H K S \ K F J c R C R I Y O ] Z H M W T I N G ` E P G V L M J M S J R b H Q L M A F L K L \ N Q S H K P I S U R T Q M 9 U [ O M M I O X F D @ [ X ~#a*~11,~$~!  \ b M Q Q G P O S D V R S J U T < V W X Y S N F B O R I Q U ^ V [ P V _ U G F Q A E K H X Q K R M [ W J g I I U Y @ R E O Y G A I K F Q = b S < R ` S M E H O Q E H M F ^ W A C H k!~% 'O%p"  ~ L M Z E [ B Z E E T R B C V C J W [ J b L N X K Q U M W R T Q U = V L ] D N P F Y J G L J S O \ O V P U P R H H [ I Q A M E ? O L J N L M M Z E L B K H W D M 3 M K P T U J Y R V L ~!9!~!D ~ P U S R M N J H H O V Q X S A Z K L Y V R C S R N V O T O K I H N I D M L _ Q \ N L L [ A ] V V [ H Q U U T V > Q U W E R 7 M U H R O N W F I S W P O U Q N J R K S K R ; C O W S K O Z f w c P U M G E W @ H V W Z O N E J d U P I O N R N M W T V C K M S T N D T E S J P M V M U P F K \ Q S K L X K F ` K M \ J V N J L G M D L G [ M E P K L M V N E T H H D L @ M U B X H 6 M P T R N X L S Q ] O ? M P M W D H \ M R P M T C Q D P U U P I O U R X c U W U N L ] H L L T V L O J T Q S K Q P D L S ? P Y ; O R W W _ Y L [ W N P G I B ] Q L \ = T I I N N K Y N T N N O L X M O X F T H J < G ` A N Q I _ N C O B g O R \ U H L O ` I W E Q L I I D N K J G ; Y _ M I R U P F H L R B X g Q Q ^ H F T H F Q K Z R Q N N H O Q U G J N F R R @ ? U ] J Q S F Y P X R J P Q M < Q L K R T S O L H F S B Q L K G 7 J ^ D O Q [ M P M T P O D N T F D a \ S J P S H T F F V I R Q X V G V L G R D A F M F P M F F K S U T D E L X F J W L H S N Q M D M Y K P M H Q L C P N ? A H P I I N M L K C U W X K L L S J Q P J Y Q O T N V Z I X Y X P Q G 4 ; C A H V V Q D G G P P W D O Y J ] < M N V Q B Z P O O W U S N N V > O X I _ L H I I T T G V T 9 Q M O Q R P M Q P H B W J T d J M L = L V Q N R K S U F K S X L O M T L N I D R P T O H P e M V I N P O O O Q O T O T M d P I J S U R J = e ` R D X U L Z L L M G S J S P @ U J T K U H I N = U P ] L M S H I L @ N Q X H H D D E L S Y Q F V L H K J M > ; O M N T I U U X 0 V T L a H O U G L E T J P L E W N O J N Q K V K V H R N \ Y R P T T P S F V J F b Z O C S F S F E T N M Y H R C Y Q N D R N Q Y P B W U R H T O K J E S Q P P N T N T V Y 8 K C J > S b C L S Q X F T I Z H T U L L L U \ Q M G ] R G L W M R R W M P R P S I H A P D P O Z Z T L P N R S C N R O \ V > T ` E J K C X N O O X M N S T E M R O Q I T H U O S O Z Q ` L B = Q O R W U L L S \ N S O M R Q K @ T M N M S Q ^ G H O B S I i P G N F Q N [ V @ @ W a U N Q W @ S I N F V V W L S [ I W Y J C U L B A A G U \ E Z Y G K X C W M Q X K X V K c V 7 ^ L ] O D \ V X K T J H U Q V V W Z M T Z Z U L X f = V P D P O ? B O G L J M E K X V T M R G I O T I R G ` X ] R D D M J J J P G W Y H N S R ; N Q Y X P Q H M T ^ U \ Q H Y M L C F G G G P M P \ Y I W M L R F S F > V C M L S N Y S W E O I P M P D R Y U F _ Z R U Z Q C S E Q V N M O U H \ N N U U K F H H S U Q V G U U R V C P T S C B R U P M G O X I S S G S I \ T M A J S N U X E V S G U N O O G > K F R D B ] O _ L B P H X Q R Q N : K W ; ] R I E P I L M G E O B H [ V Y Q [ V T B J M F F U \ N D S N R O Z V U P B O M H G E E T Q G R M L T N [ J S R S V O J P E ? M S K ` O G L K U J E O R O I C H J O J D V W c W H X O ; Q _ M K Q S I Q I H O Z E