SIMPLE  =                    T                                                  BITPIX  =                   16                                                  NAXIS   =                    2                                                  NAXIS1  =                   96                                                  NAXIS2  =                   72                                                  EXPTIME =                   60                                                  DATE-OBS= '2027-01-06T21:00:00'                                                 END                                                                                                                                                                                                                                                                                                                                                                                                                                                                                                                                                                                                                                                                                                                                                                                                                                                                                                                                                                                                                                                                                                                                                                                                                                                                                                                                                                                                                                                                                                                                                                                                                                                                                                                                                                                                                                                                                                                                                                                                                                                                                                                                                                                                                                                                                                                                                                                                              Q Y B I K a ^ \ J N C W M P O O V R T Z U N N T L T H S H K H S T T ^ W J M Q H @ T J J F Y K X ^ \ ` I K L O ` Q E E L @ R 5 Q V J U B = Y S L O ] O > N O R S O M Y P O N I T D \ O N U Q ] M P I O J P T K N ] N W Z T U 6 B Y J Z R J H T T ` L S O M E S Q Z G I M K P P N D O U < E X W K M Y T V ] S Y C N T M Q ? F N Q Q ^ D O Y O C K F d R M I \ T H J E W K K ^ Q F b Z M N Q H K R Q K I Z Z Q N N X Q O Q H M P V Z Q T W B P H U L Y W Q T W _ [ J Q B C G U K U V D L S J L [ F L R V O M Q V _ M V C W J O T K : W M L Z E U W G N C P E L T I L A C K J L J D K L I ] L L = M ] S T N S F P J R M V ? R S Q B M W J S R G Q T M Y M N \ R P S = M P U T V Q H V O W H C V C F : Q H B J R L N H U A H < V \ T O T P L E L N I P N P = P R L Y C L I M W I S [ O H F X Z L @ S Q R F R T M N P 4 > D L H K P Z Z B V G H X M V M K K [ S E ? Q J O M F N C O T M A W T W L K L H @ M ` O O P \ J M T U B \ P R K K K a Q X W L P X N Y M S H U Q L N ] \ J N J O G [ W J U L I D S _ O B E R Q K U R b O H H J K N Q b @ Y X R X I < N U R O Q J T H J E F O G S U > U Z J M Q L N J U R O H Z C O K P N N K T K R V L S D P O N ^ Q F ^ N Z N D I M S I M J R Y L M K Q I D H c U H M B K a N P [ P Y O U H J R O P W O K U \ ? S G T Z W ? B T L P L Y X X V [ I N N V T V H I H J C G W H L \ S R J L [ \ T P F U I Q I H S J W R I I [ W R F P L M > c [ X M B S X D L H S I H F F K G N L N L U K Q Y W H J K C K O O P P W C I K > G Q P Y Z J L C H N ? K U O K W J Y K ] Y V V A B T @ c O W ] S T ? P O H e J S R J R ` J J H U a W G P F G O @ \ L @ N M F ? I ^ c P A K U J L I C S S N Y M S 7 ? U K P L ? D Y X J C ^ O N V Q N R O U [ R Q X J L C = C J J U R F R F I Y N Y A O S ; W L P S K G T Y F V Q G G Z K V U V Q U C O Z O L V O G W U U K F Z B E R [ T T L H K U F T S R E K I N E I W \ H N d Y N [ R L N L e Q J L O W L L I P Z C V Q R S Q [ C O ? c M S P J P T W I K L N L H P _ W L O N W E \ Z Q A > H E H \ L B B F P M H M O V G L M R Z P K O ? I O K M K T J L J P R G A U L T X G D L O P N Q Q S X Q O P E Q Y Q Q K F M O M L F X S R X @ P N H J K Q M W K E N V J _ V L N L G R M O J < Q A E M N U O J D P S M L W C L d U M D D Q Z R I I T M P U R N R C c [ A P M E S m P B E J H U V R W D Q W O V C S V I U A Z P G N [ R e K S Q Y Y U L J T G O I W L G L K M d R _ U B R L K O e ~ ~ ~ k K R O G P M Q Q C L I M U J X G E J I [ E S E ; N P ; M X P N X Q t! !=!- ~ M O N O H B R R G O M N B P Q F C G V M X K L O N U N Z U J J H T S I ? W ^ T T O Q D J Q M a R H H R K t! # $ #9!O x b _ L M J [ N b Z W O S V L H X P A F R K O U M ] M U W S M O x!~$~( &~"~ ~ U K M F I O U F L S P S G T K K Q O J M P I R R I W K K R E M N U B Q O V C M Z O K N F E F P c ] U R! #~+X2~-~$~!  S A T V R F H Y N M H P ] = M K J P G Y W X N B K Z X A N U ^! $~0 :~5 ( !~ x A U X U P K Q ] S U V X V F H P I U K O Q G M T R I A F G K D 9 Y ` I W A S ^ K V P T I H 7 Y L H ^!)&~7 D :b)h!~ o T H P H U W X K L P V V V W R M K N M K ^ P R \ J U T X P Q!1&~9~KPB.- "= w [ L M Y Y K V \ K K M W H A [ S ` U T E U N H ^ ^ j O Z ? I I M L T O V L G L B I T \ I X Q H L E P!8&u5 B 8q(~!~ h L R I K N L O > O K W O H P H L X R Y R E N J F Q H J N F K! % 3 ?~9:)G!~ ~ V W V Z J M C Y J U B ^ W N X K F K Y T G W X ~ ~ ~ ~ R O Q H J N L M [ L B F C E N O Q M S V C U M ~# )J/ *v#~!  P N M U Y E M Z ] J W \ H J : H P I \ P \ M R O Q X O T N F F ~" &z+ ) #[!  ] a Q C U W J K J K W ] N O J K Q N U X F O ] ~"r$~$/"  ~ U N K V W O < Z P E E W M T b G S T _ R > P Y! ")# "r!  k T Z R P G D O L O ^ U V U ^ ? S V N W R C S Z K O O U W P B G O ~!O!~!x!  d _ R U J \ ? V U J P F F U N = U L R H P P U ~"2(~0~/'&~!~ } M K L Q @ A I D O C W S O X S K X \ N N T Y L { ~ y m M T c g R A U Y P < P G a U Z J O L F @ J T C P F K N T L X Z W S ^ j ~ y Y O I Z L Q N P F P T J W V E X O O K X O F R V ~$ /p? = ,m#  ~ W M I P L P Y F L M P I Q V N P 7 S L L G D L K R O O R P I T E E < V K X R L L O O M E M [ Q C K T ? H Z I R M Z I J N P E B B D R J K Q P S H C > L T R ^ G K Q F E Q e T L \ ~#`- :s9 + "f | Q T M ^ U K R H > X I T W P W W R A V K W F N K L C 6 Z S S S P Y Q K K S V O W @ N J O N \ N N A R T E R C I Q > Y I I Z O N I N J \ Y P Y H P F M O [ B Q Q R M I V J D Z J M ~!l%~*W* $=!  b _ B R ] D Z I W T H S R @ \ T O P L W R R P E S M G T N V T T ? K = V P M T R N U P M R D O Q F V L E H R [ X > F E B Q V \ D R T L O M P : M D K S Q Q J [ I X W N T F U P W Q W y!<" "&!  m J B I M V L G F I < Z M V H P H R U V I [ H L R U W L a Q R Q I = A M b Q H M H V S J L V 9 B N ] U < Q T K N H H M N L B L R ^ U U G T U P ^ L b N Q D N [ = G B d H R K J 8 X H B T g m ~ t O U \ D < ` Y ] C Y N ` J O R U H V P O C P S 6 L S O U _ X [ N N L [ N N G I K L S N H O H S ` M T W V T L X X T M L P Q G Y c R Q M Z W U C V W T J Y I U [ T E V I A O K K Z M L T T W H Q _ M 9 W N L N M Q W T X < K [ B U H A I J J V Z L V T Q S K M J A [ J N A S R P P O Y O Q R J Q W D I N R @ T ^ I P G N Y W O [ B U X ^ [ E [ P N N K J Y S S : > Z Z Y A [ D L R J B L L I S ^ Y N Q M U O L J Q N \ H O S L T C V > U U V Y U X I B I ^ I ^ S E I J L Q W P J M M I R J X P G Q H V Q R I F P D P T R G K O d V U M S C U K V W [ \ W ? H S L O ? Q E L M L Q M P I X G L H Q ` M S N \ S H f P M L J T D @ E W H P T U R O S W R V R K I S R U H I _ M R J T P Z Q G D O R Z R Y Q X \ U G U R S J Q V P Q V F K F W Q V X P O Q O S F R T R > S W H J F ` N T b X E K K I R L I Z N N L N L U S C L W ] P N O E K D Y S I ] E X Z Z I K ] M Y T W H P M H K P E P U T V T C F T U S J V T V P R J B O ` T a M C T P R P R I K R L R F I = [ T K [ \ W > S O O S N U K G A W G L J V K O W V L N [ T Q _ B [ O S Q Z Q R Y K G N K E V I A J K ? P V R F O U Q Q a I W J U P U K Q E U Y N G P Y P C J L > S A X Q R F K > L U L C O N V K E Q J H P F ? L O P C N W H K P D P S I X Q ^ C [ @ J K N S N \ a L J P J U G P T I K L E X Y P S X Q O 8 = @ H K E Q K I G E O K N O A S ^ M R [ V U G X R S C < U Q M Q E F L D W N F \ @ R W K J R G D D P c S Q U J O N T H D W U Z K T J G I R A E H O a X B O J R S U N T k M R R R P H H V \ R A D L \ Q L N F [ I > G I F Q P Q O X J Q Q ] Z J S Z S F R S G R W R B G T U D P Q e P M Y J G K W O G J G N R K M F Z L Q M H I U Y Y U O Y W U L F F K O E I O Z L L @ K L L U M U V Z W V = Q Y N T T T : F K P R H = O S R P ` H P O I J P \ [ R P M V E G d U Q ? H M O O V N E Z P W K F N K T M Q N W Q N X > P A N X H O E O Q N M J N Y E J X P \ I P Z L M O M G T P N G E P O I K L U O O [ Q S L \ V F F N G P H M W S [ I _ N G R L M > P C L V X K 7 C Q Q P E K V I Q G D E O V K K X I C I U L X Q T F I E a Q K K U X Q T ] < G P L [ M J I ] P H X I J I Z Y M O ` J R B R X Z P C X R S G Z W \ A Q P Q J M H > Y \ V 7 L H F L E C D G Y P M ] H E D P M M O > R M I G M E M M C S N T M K T L @ R Y V J O U C U R T Q T K G D K B X O I T I K L N ] a Q [ Q V F S X Y B R F P P \ X J J C S V K K U L G P L Y Y G J T V S L E U T V N I O @ C X : I J M R E N T S ^ G L [ \ ] V F Y S J Q J V C K K K F P [ Q R G Y Y B L L _ K I P \ P E N Q G P L i M V ] X N E I T \ N S L O S T U O L ] T ` A E O V F U T R T ] O P K C M R F O T M M @ R B J R I V \ R K K Q J A N K Q O L O G U g J I X L R [ V H K Q J M Y N E J \ N G I U H a U R J O O P J W ] O G N S < S U N V V U Q N I Q F E L E B F Y B N G S X I R J W R D I Q P L Z X W ] W ^ P Z W Y F L N T X ] N R Q K V ] M Q X Y J H Q I H V M P Z Q O E D R Q d \ P T R F R a Q = T M ] T c I @ W Q B T K Z E M H G O D X B W I J X L U G Z ^ Y E _ ` G F J O H = T Q O W Y R P I C G K I H S I Q G H G B G V H Q L M M C T L G E Z F ; V \ N Y X U > P Q M Z S J [ N F T A L [ R N O ; I H M P U U Y N \ J P I H ] Q M Y G N H J D Q T L U W M \ N X M M T K K N W W P W B O M S O S L D H L U A S P B Y M K J F H ^ A O E H K S K S S J C Q U N L M N Z Z X Q Q R ; M S D Q ] K O L [ R R D < T N O @ O A R Z B L 8 [ U X H [ P N E O X M S K O P R H B ^ O O L R V O P T V U [ I C O F Q O L _ \ S Q K N U G H G P O > [ L Y J Q I P Q P N N @ F F A R M M Y V R H V J K H K E D P H \ F O B N Q L E A I _ T U J Q S J K M S E D @ F F N Q W X B J P E O V U G H P F O Q U \ W Y M I N H Z P R g A X N Z J M I O V J G > S [ R [ H [ ^ R Q K J Q X H S Q [ T J L Y G T T X Y K M Y [ S F L O _ T H R K L H V E Q J T G F O U N O ^ H N S O N A L F H H O S I X M ^ D ^ H _ V D P J L Y 9 F N K H S < R P T M L Y L K [ E L J I Q P _ L U R I I U X F F T G R D F O I C G U U P D N U R Z L M > \ O ^ ~ ~ ~ ^ S V L X X R > V c K K R W L G P a R J S J L I A O W U S Q H @ S G ` K R E S < V Q G b ^ Z F c J N U ; ^ Q L L S M L N U U R H 8 K A [ A M _ I > B O T B T O H I H U R P Z O G J V R S ~" #+"~!B ~ < T Q L O S @ c O Y P ^ K ^ N M C P M L N Q \ ^ K I Y Y L N P R M F [ O _ \ Z H H V D N N S M ^ C W T I U [ E O K O Q Q O I K G D R V O H Q I Q W J P L U H L V N G Q \ R T H R Y ~!~& + )J$ !  c K Z Q \ S S K ] G Q O ` U Q ; U R H H W ] S X N [ F U E I ] O V L L K N X K @ R S O N O U J ^ D Z M P C M I K M D P U J Q < W C K F F Y L W N ] < G F G V M J X J L L _ M I S R ~"~*~2~0 &R!z i \ N K P V K V F H K Y T U E W E K ^ G N C B W S J F I I L N [ U T _ D I T M M W P P C N M M J G G Z F ] L E U J N N V H B 5 Q W J A J L Y H F C V R K M U U N W V S H O H E M R ~"Y(// ,~% !2 _ J F S Z I N O K Q I G R I J B S I G K F L i T U K H G L J B W K X P _ ` ~ ~ ~ k S T Z N ] C T N S ^ J I G _ Q J H H I \ Q K I K W U I Q C M O K O W Z ` U B b X Q M M E T Q [ ` ]! #l%C$~"  ~ _ P E _ E @ Y @ P P U Q ^ V L I ? T V @ L K @ M Q Z J L f N Q R B K M d! "e$~$ !~ ~ L W P 9 I P d A V K G R L S N T C U @ L K I K G M ] M O W @ L V N T ? Q R N 8 G H Y O B H Q G O d ~!8!  ~ d V M ^ V Q ^ O L M V F Q K _ @ U P T J O Z e M P ; K N Z S R R K Q S L ~"h) 0 . & !I [ ` R R U P L X S Z A K R Y M = \ X B V V U J M [ L Z W N I K @ U S M R Y G K U I V G K R ` V N X X Y b F H P S T G K R M Q U P J [ V P ^ Q M S H S [ K K H F Y [ L E X O I L S : ~$ /*;~8 )~"  l M ` O K W 3 K V E T Z Q K S H G U Q Y S H L R F I E Q S F c Y W S I J b R b \ U U Y P H W ` F F O H V I G K E U D L D W K P D < L I R K P Z Q ` N S Q T W W E R G I T H M U T S ~#P, 6j39'H!~ t E K V B M C X D H O L O E Q L I U R P S P T V H K f J W Q S M Z V O E L A P O M O P I Y F V L G Y P [ K T X D b V P L U K T [ I @ H I P @ @ W ^ M P M b D E K _ L A M e X Q W F m!~$~(0' # !  N S M @ H S L J K O H H I W U H R E F U T X X | w h \ U [ O C H P T I S V H K W ? M H > W Q N Y N O D O M T U J I E R W T N S J C F X S V N K Q R P E J Q P V \ Q E [ I Q X W N O W ~! !~!] ~ l I U K Q V G O Y Q X W Q [ Q U J K \ V O M g ~" # " !  p J _ L N V T C S J X N F D L K Y ^ X N G I S D M Q X K ^ V X M N ] [ @ I X Q O \ K P Q N O I W W R \ b ; P S I T Q W ] [ V Q S X d l [ O M U 8 = M S L B O N S W H B M J I R c U U ~"l'~+~) # !  [ @ P Q b U E U G A ^ Y T V Y R V a P J [ V O T J R L P ` K K T \ Q M T N S T I I X Q T C P Z T N M K Y O E W H O G T N G Y L Q V P U N L W @ O H U a S K E T ? I I W I I N G @ X! $/.47 1~%~!6 Q Q [ X K ] E L _ V ] G M N U R A N J V I B L P G L N I N M R R R S Q T D N Z H N M H M ^ T Z K F O H K L H L H U T A e T W P T A T N G S I O V N T L V S @ L A H K T D U Q W [ _! $:-~5~/\%]!  Y D T F R W P \ F L O J M V J V Q V I \ T N M E K T N J K W U S T P L B R J T N O H K N J Q Z H J G H H P W P U 9 M C R F J K K K T R ; A N b R V L E X K H U D S ; T I O F X P B ~" %~)G' "z ~ W I C \ R N Y O L X ^ C X V T U Q b R W G E O U V J Z B S A ? S @ M M W K P 9 _ V K S R I B T Y [ M R O J B K O F O _ W E X Y N S A [ U K D X b K Y V H [ ? H L W M I ] P K R G W m ~!j" !~!  T Z Q ? O = R L ` S \ W _ J \ L R @ K R R N R U D Q R W I S c Q < S ? J A V H R N Q L D : _ N T K Q \ H R F R I F O W I ? K O F N P U T G S ` U N H T K Y I L W T B _ O M U S E O P L I ^ w g Z J G O > K ] O U ] F G N \ ] H O S M S G N S R R T S M W D V O J Z V A U N Z W D N Q S Q K R S R c L T J R O E N G T \ N V R M J ? R U P S S T R Q R = @ N F H O B O N K M N Z R N D O ? S W G I M F I U ` E M Q Z S M M K D S G W H L J N O D P E O L O J P K W Q P Q C E Y R O O T S J P G H X M a F D I V I R W \ V G G V N A _ G M I I L T U Q Q T P U R W H N Y ] _ M T O g M Y W G X L N U Q O M V R [ D S F N H K V > [ = _ E M Q N R > I Q E S N H Q P [ L J S I C \ V [ U T P K Y P O K R O Q \ P P Z \ [ V V O J J L I R X M S N X N R M [ U W H G Q L L I N M H J Y N R C M S E Q d O N V G X T E R M b R J T S S X J H F [ Z L E < T Q W A J X > S ] ` B I Z ^ e [ T J O M O F L L P U U J O F P S J P Q K G V O X K L S S O G P Y G H V \ O N D P @ J R X U O F Q X O N S Q Q > H O O D Q P I S \ a W B P O M W C W N X ] X F > C S J [ F ] G P K A D O V L Y U V R S H I I J U @ H Q N P T L K T Y S H L W [ P Q F H F Q J = W X U S F E G V E B S L T Q L A R G W H G M Y W N F U B O O N H W Z Q @ N V R H P S ? R G C R X \ M E W L J O ^ Q I G V I J Q W Q F U R O U I T K G S Z I R J R P Z O W = R M Q I W J K W K G P H E E K T O D M Q K R P J L [ I S M T M O h c R F U S L Q S ^ H E Z > O U @ K 9 C L Y J 9 > Q V V I O B \ L Q Q R X L W L O O D M X I b F @ N V E H F S S M X J O O S M T V N F G O G U F S K I C J P Y S E _ H D A F E Z M W L L P L O K S R O K F \ O M N I N L L D O R K I S S ^ Q V J O U X V ` E N Z O O U S _ < Q M P \ H O E K X U Q L b E P T H J F @ N H Q W M M K K O D X M ^ F H K D N G M Q I M M C K P G I F < L \ C S \ N S N L P _ X C = G W O N X O R H C A P V ` L H J N ` W J P J T X S U S P H @ R N V @ R R U Q U ; T _ G I 7 O M U W \ D H O \ K X L R ; R M R U Z P M N S G P P : A Y M P P F U M Y M Z R L U ? U T ] M Z T O ] @ R K F E O J \ H M P P I T S F R [ L P Z E W W L Q H @ I K H Q S P L N M H U L Q R Z E O X S M W U G Q ? N G K I T R T L P N B H Q P Q b J B T ^ R J N X T G F G D R L B @ 7 \ Q W R S T B _ N Q @ H A L U O T J J U P Y T H F O H H ? T M Z B R F N G J L _ P C A I G Z B Y K M L L K W G L P Z M S N T F V N B P G O M Q P V L P = S V S _ I G ^ W A M \ J N I I N R D S O a > M O P L L D Q N Y J N N E X J Z V O V J C T Q @ T > M W V a Z G D M A C N U P M S S E W Q ] N N E J I J K H I Q G U N K K N R F B [ R M P N T a B E B H P W E I G Z M K K T Q V V U Q P I R L L ^ P M K M : G N R @ J J M Y C R E W [ Q S O @ P S S O L L W P M P N S W R G N D F Z W P U S K B