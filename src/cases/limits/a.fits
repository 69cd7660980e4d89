SIMPLE  =                    T                                                  BITPIX  =                   16                                                  NAXIS   =                    2                                                  NAXIS1  =                   96                                                  NAXIS2  =                   72                                                  EXPTIME =                  600                                                  DATE-OBS= '2027-01-06T23:20:00'                                                 END                                                                                                                                                                                                                                                                                                                                                                                                                                                                                                                                                                                                                                                                                                                                                                                                                                                                                                                                                                                                                                                                                                                                                                                                                                                                                                                                                                                                                                                                                                                                                                                                                                                                                                                                                                                                                                                                                                                                                                                                                                                                                                                                                                                                                                                                                                                                                                                                              M N P I E I P T K Q P R J B V ` J T C T P O I K > _ L E H J E E S T H O O L P L N T V Q S U B W G K @ D U N K \ J O C Q Z I K U ] > L [ L O Y P S H Q V c J H W O H T I L @ S ^ N M J D J G B B P U N D O ] U O V V U S G V M C K Z I E X F O R K E L ? Q V S G K L ? N Q I F I X M T [ [ C E W K R P T D R ] N L M B Q V \ W N B C J L I P P _ G L J F E _ S P O P F N K T O S D \ Z M G B H S X Z P R B T I T S L c M H S J O > _ O D J W Q \ Q U P G S R I L ^ H M B K H J J J W M X K Q I M V ` \ D O O U H P V O [ O U U J \ L O O C L R L E L U O E F E V S I T Q R S > O = R W W E L E S D G T J M b T J K Y U S a D O A [ S Q C I U N T I U C Q O V W < L Z H I ` S M S U Y G C F F N M M S ^ F E L 9 e R N K Z U G O Q K Z I T A O U U \ I P S J E ^ \ S V X ` S N M U N J U O d N N H V N V K ^ E ? C S P J Q P L T T R L J P M X W B P M U H E O K T M M N Y J U P N C O E J U A N D I M W N D S T N [ S K K e Y P _ E A I V \ W H L Q Q X N J I ] Q O U S J O E I I S O \ T K ] L Y K F [ G M U W F V D U M P Q N N H = L K W U S J J ` W [ Q K T L Q Y L I N B ^ N O J R ] T H F J V J Q L S N > R O I O T F W N L P [ E O M U M S P B J M N G N T A P F d D O \ V B R K I G S I U G W Y V O O R R K ` Z Y U [ W [ R O K U Q G T U O N = K U Q P J \ O N M [ G P C Q W R S N P ] O Q E W O K Q R I V N I S X S N @ O @ V ? O C @ @ N U N \ Q U T T U T M M R V I Q M ? G M O I E _ O c S H L V G M > Q = X F M U R ^ U M K T E K G F Q S M U U W ] S R O I F L I I S G R J H J X F C R P U F R H M J H R X G W R O W W I R [ J U U P R I O F S I W S U O Y ] Y Q P J S A M F K U K \ K K H = M I Q L C M V K ^ W N H K X Q S G R ] T Z S H R \ Q K H M D X T Q N T E O J G V : Y L P D I Z G F L = E I B E [ R I H X J Z E X Q W O I V L W V W G R N L R K N Y O Q S P Q [ Q M T ^ X G L M M Q R L N S N O X T Z X J I C H a O ^ D M R K X N G F P U J [ O Z H F J ? O L ] : I H A V b C P C F J [ E Y < G e M Q U D L W F D Q L X U R K G K N U D V H W K U [ B O M J U N R L U Z \ J T V X Q Y W H G ] X P W L E P S Q H 9 Q ? M \ \ J W Q N R B J \ P P \ T R H I L P D D I G R R P G W N R K F S F R E L S Y L R U @ I S S R P T X J _ W _ M X M P B M L V R G O Q U T P I E Q T T [ N C E L T c E M F P T K Q Z T b \ Z S _ U N O R G H X E M L 9 O K Q a I P Q U K R K Q P H G P T H M T T J D Q J U H S P O P O L K K V B O Q Z b ~ ~ ~ o ^ H M S ] Z M ^ \ I I M K N Q D O R U B K G M H M ` I \ S E Y ] U ~! !k!1 ~ S V Z Q N ] N V ? U S Q E H G ] T P @ I E V ` L S D X F Z H K ? Z P N Q \ H M U G D N U R V P K P Z R O S! # $;#~!7 v ^ W I G J Y V M K H [ U O G D F L D N S M ` M K T L A L C L V x!~% ( &~"~ ~ b X Y K N H F W X O J T G W > @ T P M I D \ K N J K Q M C \ K P \ P K T M E O Z R K V M P S c N J K U ~#~+~2 -~$~!  X X X V I M W P J J L K E G X H ; O ` L Q M D [ T V G L N K S! $~/~;%5~( !~ l J T J K U Q X F N X M M I J E L Z S P N T H O U P @ R Q ] Q N b E N S T N b R M M H K F O N S D K ]!1&~6~D :;)W!~ ^ J S J S V O H L G L H T N S R U J M L T I ^ P P E L S Q J G! '$9$J3Br,~"B n U M I J P B P b U X B W O T E \ I O L F T J D N P ` G N O X H Q Q T T C M e U I T X O K G O S P G W!3&~5QA~9 (X!~ i V L M X N [ W N P M D S T T \ Z I ? S D Y ] P V Q T I P B W! % 2m?H94) !~ p S M P U O T J M J K Q K X J J P E O S W D V Z y ~ ~ ~ R I N T Z P Z X M N W \ K C @ L R X U P W M T ~"~) .4+ #~!  J S N K Q \ C [ N V M Z R V M N U ] X T O J T H = L S Y Z J P ~" &D*~(~#^!  Y L J L T Q Z M M W Z < Q P W V U F N I S _ _! "+$h$5!~ ~ W Q R ` I F b J L \ R E W Y X O P N S S ] ] W ~" #G"S!  { > K E C W P Z I I U R Q W Q P @ E M V O T T O Z R V T L J R R ` ~!W" !~ ~ c A B W I G G N : I Q T Q N N Q W D F S F F V ~"A(P0~/c' !~ m N U G Y Q A T W N O ? L I A L L X O T T I B ] y ~ ~ ] V U Y H ? H P P O I F L M M c D M P Q L J F P ` L M O L [ W T M W M \ ~ \ O H E L V M c X V > P T F T ] @ Q R M [ O P S Q ~#~/h>~<~,I"~ ~ J O L N X K A g T N Z O T P L B M M T H X F P H Y V Q N ^ @ X N O O V Q [ J Z . O N G O L P @ Y I [ J L O _ B L \ Q O U L O U @ Q K D K U J Z H Y R E H J R d R L G U X B Z P P ~#d-s:~8t+ "i u N M E N ] M S J R < R J O ^ U Q U K > R V W H = L P V U Y I S Q D S S Z [ T B C Q X R X N \ H H W O L P E F X I L A ] T @ L U R M _ V S O F T B R O Q E U Q ^ J U N N E M N @ G u!n%9*]* $b!$ o Q Y B A W V T B [ P M R X _ K M S N I Y C Q D P a N K H L B N S Z d Q U M M E N F Z ? R I M P K Y T ^ W V U F P J R M J [ U S U L H O R P Q ^ Y L K N Y K B O F I W Z f R F L V Z ~!A"7" !  o [ G T = Z S F T U ; R H O Y Q ] R M M B Q P E S Q ] T M Z R L H W S K \ E L K P K V H P N C b P L P L C T R N O B S N P \ E R : K K ^ O H W P K V N I M W N I G L R Q N 9 G M Q [ P Y f i ` c L P [ U J V M S A \ O Z H B T L [ M P T \ H P P J J L J X Q B Y T K D W I S J P J @ N P _ I [ S I U U Y U K ] P T E W T T V T V R Z N > J = ^ Z E I X N P K Y L O I L Z V G N I Q D Q H X P P R Y O Q ] U T T C T O ] W e 8 P Q W ` R C W B L R D @ M K U M X G Q G Z B G F W D F L S A R [ M Q K V G D D J F K J E C C K H T H N N T R R I N W R Q S Q E L L T P P P R O U O [ Q > T a N J H N N ] K Q [ L [ L S N H F V K [ S L Y R F C U U J V G U W I E D W P U L J Y B Y J [ L N H @ X T Y U R H H S I M U U > K H K R I H I W P J S F K O I O [ L P > S L Z L L X E I M R O U M P K I @ D X E = A P M Q S D D M B Q S \ K S R Q R E K M M X Z Y Y N G M T T K S P U O L B \ Z F K Y D F H V U [ \ V G N S R H P M a G R M R V J K U P I = P U S E F D ] @ F Z W D K T Q N I I M S X I [ F E [ J P G C H C L V S ] G L F Q G P ] P R M T ? [ P R a W X V ; P e V L O g T J K U H T N G T [ = S N \ ` T K F Q F E I I I L E W U P V V J Q V Y F W Y M D H V E J N T L K N J A U N [ P U O C U G Y K T U T T F Q D Z P J S \ Q : a L P E H P M W Z M G M > K E Z L D K Z N Q O Q O N X W O Q R R H L J Z D Q X J V E N U Y B L U C X P [ J F X P J Y B T D N H ] O R P R U R \ U J T G R V > ] M Q S R > Q E E R \ P Z D a U O M P ] F U Y Q P S I Y Q U Q N J G O S K N U S H M X L S T L P R O L T X ^ > D O X [ c Q P a H M N N Q M K I < M N P Z I V I M I D ] O B T S H N U K N Q V K Q Y O Q P P P E I Z O B N _ S L W H Q N L X P f = S R R P b F O [ N N I C T M S S Z W Y K L P P T ? N U S V W _ b S [ W K R S Q U I T G P J ^ M Q I K f R W I N N > S [ N N S N R T ; R O P Z N T F O K K ] Y V S F M T L W L S L P G U U U U E S @ X C M W C B H < N L Z D I K < P X [ 9 U S H I E L \ I Q R N = P R M O Z O C E R G Q O 7 B d G O M N U O @ E P O Z U N Q W R a J @ Y J P M T L M [ N E O B M N P C L D N K O \ Z C U W V U I U L ] K [ U I G J X T L H R M H I K W J F O K I b K E M Y Q O P O R H N C F N Q R Z R T F S J V J A P S V F S Q Y R M G V J Y L \ H O K E K O T \ L U S L N H J W X W @ _ U _ N R L P L a E P H V I R R K V [ J F S W V H T S S L A R I W P P R R O E J M W M O Q P J F L T G G J R @ Z J V W X L U V 8 G U X I N C M H ` M J Q V P Q H ; H U W W A S I X W N [ [ Q P @ T R Z H S H ^ M H Q Q ] Q V Q Y [ R T V F R T S O Z L O E L E J c O V F R H L R Z J T A J M S ] Y P M O X I Q L S O D S V C H R E P S W C W ` N Z R W T J X U N R R G ? F Y O L J Z Y Y H O J Q H T R F P O E T E Y M U Z P N L [ T E E c M G F J O T X C X O L P H S N X T G _ _ U G Q J ` I U M R @ X Z P J H E K T Z \ Q I S K H X U W Z _ N F M b T J ` 6 J F ] H V F O U A L Y T Z ; S L c Z O B M M C F @ G G K Y M P M R W V O O K P V O L N C H : Z Q W X S K J X L P P M P S T O S V T J [ D G O T L N G X S P U J N ? P N a S A K O Q T Z W P T O T N I c W S O G I F I _ Q O T K L W T V Q R I f Y Q O F Y ^ U H O O T E H O V X T X L S N M K Y U @ F Y Q W C N N ^ L G [ H ` S O S Q V V R Z Y W A Y J T G > R M L F U B F B J W R E _ E P W J V P Q Z R R R A O H N N K X X G R Z S V K C L F S @ M @ K ; T E J S H L G K M N I X [ S = X X X T Q I O B Q K W U Y E D H V M C X C \ L ] C J L i B T B J T [ I [ J T D K K C T J H V Y X Q J J H Y F S V O X M V C J M X L N X W Y ` U X Q J K X I W U G M V M T W L U H M T G M M S \ N E W M V P D \ L T F H D E D W ? G X E P S M O J F R R Q M Z E P K H Y U L Q S K U F R I R U G I P K U V _ N S X H I Z ` P ] I M O M T R K P R E M R H X S L J E S H L N Y T T Y P O J X P C P V N R E L S O Q L N Q R N a P R Q ? W I N T @ X Y P M C X G Z M V D Z N T X H O E G L \ A T I P T K _ G O X P ^ [ J [ P J I S N E D M W D W C R ? K O I K O ? R K S N O W T U Z N T N P D V Y N J S S Q J Q M N M R J M F M U N Q C K G Y U L Q L R O ` M K N < ` L Q H T D X P Y 6 Z K \ T G T N P W O Z R P P a [ G V T G P ? S \ < J G O L P N J V O M T S X L C L U Q S ~ ~ ~ t J E V C T ] U E Q N J K I Y V J L S Y M B B M S H Q X b X T O Q J T R K U k D > O ^ N \ R Z F M O I K F L I H R V O N K L H L J V A H D O O M W T \ A W J F ? W M ; \ O Y G T Q O W ` ~" #R"~!  ~ ^ N B M Z W J B L D O Q Q ] I D G K T Y V W M ` Q V W M Y N H P Q V X Z M T O U I R X R Q D K N F H P E J U _ = E P E H U I N W J P F X Q U Q G D M Y A G D V L V A B U X U A ^ Q {!~&/+*)($ !  R Z Q R K J Y C P N O [ _ D P K L Q b R H H R N : S J U I [ R ] J U R O S K T F T N R [ Q Q S U F P D \ B E E U Q A M \ J D D ] X O R ] C T M Z O R P J M V T U L X U V ` X [ E T ~"~*.2j04&~!~ g T T T S I G Q T P R J R ^ ^ Z M I < V M U E O V S G L V P _ > G P ? U K U \ Q R X R A D M W O a K G Z Q ^ Z Q B C I H K N 7 ] D U V S K F S U M W M S O Z R F E K X G O V J J [ u"!( .~,~%+!5 e F L Q T M M R L U F T T P I K K H 6 K O P K P Q X L V R A P M O A X O r ~!  ~ v O J : U L 8 \ A P V O N D X N N U Z X I J O D b S H f R O O U W P [ S a V f D M P M F W ] O T Z a! #3%~$~"  ~ j S P W W D F ^ O F B K N H R I R T L ] J \ L N ? H J P Q g X M T Y C Y! "~$~$ !~ ~ P ^ K N R X U N F G T Z U W G L Q M @ N P Q M O R N M M W I M D ^ M T A K X J U F [ = [ O C K Z x ~!?!  ~ Z I S M Z F c D O U X F O O Q P N L Q ? W V J N _ O O I E P L P ? K U V ~"c) 0V-~%~!- h J [ T Q H M O R [ J W J f R S L J P e O K I P R A W H a Z D _ N F J O ? D J O E S ` O S L N K K \ c S U S J N F Q U R H N T N a Q U T A Q M I T P J P G X _ J I [ M I R ` U Q M ~$ /B< 7~* "  | U Q L N N ] J S W F N L R L I C V E Q D L [ L U T L L ? U W X \ P H S N N F N [ Y P F N D I F < Q ; W K O X O @ V S > B O L I S L Y < G L R O I N U S X G B [ ` T H D P V I U P ~#R+~6k3 '~!~ j _ f S M \ G Z R X N V J I E J P A Q K = M G O [ M S ` T V [ U W X ] < I ` J U M P J R O T V W N L S T G ? U Y U ; U D I Q S P R J ] K X K \ T O I W V U J S P O I K K ? = B W K k!i$~(^' # !  [ Z F E J K S [ S = [ J B R Z L = B O R K N [ ~ ~ z h D T W Z N ^ @ K Z Q N V I F J B M G A O Z ? K I W D U P L V M H I D = D W O O P N L W E C J N F Q E C Z @ X E G A N N X T Y P ~! !~!Y ~ m K I U Z P W V U K N L L Q I N T P D R P ] k! " # "U!  e ] d J B X N ` K Q K a R J K N V I R Q G R I R Z M Y D J R N O K A D N O L W S N M R B J X U I O Q S K P F U T H N M N I L Y F a _ p m J X Q I W G L [ J H T D L H P I C R I M G O ~"f'p, (e#b ~ ` X J S N F H K a ] Y E E Q T U E I J G [ L K J O P M Y a P ? J R [ @ R @ a N U A R O Y J I D P S M L E V D G T N F J X W 5 U e P U Q N W H K = E W Q I O J T O V j W J T H N H P! $~.~6~0~& !  i _ W @ J M D O J H D T G 8 K I L G X F R Q W F P P Q W K _ [ S U S G J O X I L d S M X U R L ` H E T Q J U Q H H O G R B S O R ? O H S L O L N K U B V K ; O R Z L H H \ T U J K ~$9- 5</~%~!% d J F K L S W X J U \ B b L Q O K H J : S Z T L T Y P P S H K T Y P R F J R X L P L I G U L R V Y Y L I Q \ J E P ^ L U J L ^ X S E Z @ b \ K T \ Z U S I U X Y O L \ N V S @ Y J ~" & ) ' "} ~ Q R V J X J = H O M S U D Y P X O I O T X \ N L U M S S Y L [ N \ P E Q @ 9 J X ] I W X U C H S O Q X K V V O > H Q J E E D O O \ K L R T [ G Q N F @ J P P I S G M M S @ M Q K O X ~!d" !~ ~ ] O V D H N Z Y ? ] E Y T U Q N V M S C D F H J W Z W P A V M Q [ K E F X S U E F P X T L P O T K G I O S P ] T P H R ] M M N N L O M a @ R ` W O X J P Q J L ? R C Z S O K N I ? O N ] r k ^ V L Z I X J P \ S Y J B Q V R ? R P Q V P N U I T \ J C E K T = H W J Q N [ @ O K I O Y O I e R P J [ F N M R N _ V R I V Q O V L [ d U O M [ J U ` R K F O > D C S Q _ A W K I @ W R G Q O M R J C O L P U G B V U L U O ] H T G F B K K Q E H I G b R K L H C d L I F L P U S M L K Q O G T M R G ? J D M M > N P S I I O R O M O J I P R ` W O F D Q T G X F Q @ c M L R I E \ A T Q W M Q V G U P G Q M S J T E R I G U C A X ] U W Y N J J G W U R V O L K X [ T Q Y T M K S K T N X U L h Q K U N Q Y U G V X T [ S S S N L K P K V I V K : P W P J ^ Y C E K G F L H X ? T M \ S E L X G V K S O T C G A N Q O W I V \ P H O G Z S M S \ W C C Q C L X Z E Y T U N M R R N D J J J S F S P [ K K M Q \ X A G S D V P N F A Z M U P U T Q A X K E M J \ W O H U I G = C L M N R P J O M I I D I P J Z L M G L X I S X b P E T V k ] J e N U L G O V S O M J N K I W F H M N Z T R L V O L [ V G ] P I O W K O S H J E N M S Q Z W X D M T N U J ? Y O U P S G S V J Q V O = I G C I ] ` F O [ P V Q X A O W R M U E T Q L U U b L P L [ N W ; P S H ; S [ L N V U F F a F M S J M C O N M U X G K Z L N Q H T T Q W E G L N E N N ] I E K F N O X U B Q ` J O G A J F R T N P Q M H L N T O K K T W P V I G N N O O D V S I L T K K G J L S b O S J V F I E V R S W E G U L G [ L T K Z H F P M H R G \ R S O L I W < D R K Q ] V I L L J A ? E O K Z N M Z O D X @ N G V A P K N E O G G E ^ [ J F N N V P G N J J T P Q a S V L L D E R Y U ] J P X U K S Q V G K N K P B L K O G L L K W P H M R S W W J T I K P X M Q B = O ] L R @ U G W L V T O M W J ] S J U i X M P U S R O E X M V G O U T V R @ I L [ P R A D E L \ G T Q J H V X P Y O U R S @ X I W B Q O J L C R S ] Y W Q E K S G L G V X T B M Y G K ^ K T [ T O Q J R H _ D \ S 9 I Y I F X X S C Z J O M M U P C S P H [ O M L ` Y O ^ Q Z ] U D X I F T Q N T O E L N J N Y ] K O R S P R M K H K S K N M P P L H L V M Z N N L M Q K W E N M Q ] V M Z : K E D T F P N [ S S G J T O N M S Y U Z O [ I P @ B L K E M H O C M Q E J P M H F N L U O H S S Q X ^ \ I O ] ? \ F O H : M L F @ D O _ B H N S G L C ; J S H P S i J S D U R T M N X D M O K P d I F L V < U L H @ N S Q V O I T N \ Y D K \ E S C U ? I X W L V K H T G H N I F J L F I P P ? X K R O V M U M P N M P R T L F M T J A H Q V B I > N P S _ P K Q U I F L M Q F L R U N I \ O L K : ^ \ E K O O P Z ] V F P V Q R I L I N T B P Y d J R L Q J S c J O R B \ T Q O E S B G R L ^ L N N O ` K O R M V J Y S G Z W Y W I W P R T L R