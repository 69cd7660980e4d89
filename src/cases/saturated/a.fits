SIMPLE  =                    T                                                  BITPIX  =                   16                                                  NAXIS   =                    2                                                  NAXIS1  =                   96                                                  NAXIS2  =                   72                                                  EXPTIME =                   60                                                  DATE-OBS= '2027-01-06T21:00:00'                                                 SATURATE=                25000                                                  END                                                                                                                                                                                                                                                                                                                                                                                                                                                                                                                                                                                                                                                                                                                                                                                                                                                                                                                                                                                                                                                                                                                                                                                                                                                                                                                                                                                                                                                                                                                                                                                                                                                                                                                                                                                                                                                                                                                                                                                                                                                                                                                                                                                                                                                                                                                              S P ] T P H R ] M M N N L O M a @ R ` W O X J P Q J L ? R C Z S O K N I ? O M U W E B L J Z I X J P \ S Y J B Q V R ? R P Q V P N U I T \ J C E K T = H W J Q N [ @ O K I O Y O I e R P J [ F N M R N _ V R I V Q O V L [ d U O M [ J U ` R K F O > D C S Q _ A W K I @ W R G Q N K Q I B O L P U G B V U L U O ] H T G F B K K Q E H I G b R K L H C d L I F L P U S M L K Q O G T M R G ? J D M M > N P S I I O R O M O J I P R ` W O F D Q T G X F Q @ c M L R I E \ A T Q W M Q V G U P G Q M S J T E R I G U C A X ] U W Y N J J G W U R V O L K X [ T Q Y T M K S K T N X U L h Q K U N Q Y U G V X T [ S S S N L K P K V I V K : P W P J ^ Y C E K G F L H X ? T M \ S E L X G V K S O T C G A N Q O W I V \ P H O G Z S M S \ W C C Q C L X Z E Y T U N M R R N D J J J S F S P [ K K M Q \ X A G S D V P N F A Z M U P U T Q A X K E M J \ W O H U I G = C L M N R P J O M I I D I P J Z L M G L X I S X b P E T V k ] J e N U L G O V S O M J N K I W F H M N Z T R L V O L [ V G ] P I O W K O S H J E N M S Q Z W X D M T N U J ? Y O U P S G S V J Q V O = I G C I ] ` F O [ P V Q X A O W R M U E T Q L U U b L P L [ N W ; P S H ; S [ L N V U F F a F M S J M C O N M U X G K Z L N Q H T T Q W E G L N E N N ] I E K F N O X U B Q ` J O G A J F R T N P Q M H L N T O K K T W P V I G N N O O D V S I L T K K G J L S b O S J V F I E V R S W E G U L G [ L T K Z H F P M H R G \ R S O L I W < D R K Q ] V I L L J A ? E O K Z N M Z O D X @ N G V A P K N E O G G E ^ [ J F N N V P G N J J T P Q a S V L L D E R Y U ] J P X U K S Q V G K N K P B L K O G L L K W P H M R S W W J T I K P X M Q B = O ] L R @ U G W L V T O M W J ] S J U i X M P U S R O E X M V G O U T V R @ I L [ P R A D E L \ G T Q J H V X P Y O U R S @ X I W B Q O J L C R S ] Y W Q E K S G L G V X T B M Y G K ^ K T [ T O Q K R H ` D \ S 9 I Y I F X X S C Z J O M M U P C S P H [ O M L ` Y O ^ Q Z ] U D X I F T Q N T O E L N J N Y ] K O R S Q V R O I L S K N M P P L H L V M Z N N L M Q K W E N M Q ] V M Z : K E D T I W X e X U G J T O N M S Y U Z O [ I P @ B L K E M H O C M Q E J P M H F N L U O H S S Q X ^ \ I O ] ? \ F O H : R ` v ~ x j f C I N S G L C ; J S H P S i J S D U R T M N X D M O K P d I G T } ~!  ~ ~ O P S Q V O I T N \ Y D K \ E S C U ? I X W L V K H T G H N I F J L F I P P ? X K R O V M U M P N M P X ~! " "~"L!( x Q R V B I > N P S _ P K Q U I F L M Q F L R U N I \ O L K : g ~!L# $Z#~" !  s W F P V Q R I L I N T B P Y d J R L Q J S c J O R B \ T Q O E S B G R L ^ L N N O ` K O R M V J \ r! $ ) ,~* $~!~ ~ V T L R L H M B M M F J P S S _ Y T Q [ E F O Q B P W H Z r!W% +~1~/('~"= ~ Z T ^ H Z P L R Q U P O R [ K V Z T E I F = T N ? J Q G U N R Q N P L F O L W C \ F S I U Q C Z W ~# *~8~B~< - #~ ~ T Z K S H P @ L K E C [ T M G V L X S G P K J S Z R P Q S ~"~+U<cI C 1d% !  l B ] X E N X H I C Y R P N K I U W N G L X \ M B O Y A M J R X U Q J Q F N K I H R I T F ? @ B j ~$F1 I~YpMI5 & !6 ` U J Q I X J E ? W V N V O A R U Q E B Q X J B R T B O T ~#~/~GhY Q 7W' !e d J A O S N ? U O [ R E P L H R V ^ K S M Q [ ~ ~ ~ ~ Y U L Z W M V O J [ ; M X \ T Y ^ Q U K S _! $ 0 FnV K 4 %~!  ] Q ] Z C H O a K Q L X K L Q : E K P N U N V O N L M O Z ~# ,~@ O G23h%~!$ j M P P T T X K S Q O V I V R T N P V C V o! " #<# "  ~ U F L R F B J R R T M B I E O I I ] I P [ ~"q)<4~= 7~+%#" ~ _ V Q N V J E J H K j C P N J E K B [ T F Q Q T Y I L L G y!~& .{5~21) "~ ~ J S J W V V M X P N : L A M H Q G H F Q T! # (~-~-C'p"~ ~ K X D H H S R L W P Q S ^ Q X J K K Y M P! #0&~)~'~#~!D o S V W P V R K Z E Y S L V [ P J E S H O N X N ` N N W O T V ~" $ & %E"~!  n V S [ Q ? M V > H U R L G U S S [ Q I ` {!~( 6ZD~B~3 & !S i N K L R X K \ \ O L Q _ W S @ H Q F U O n ~!~" !~!  ~ _ J N _ P _ Q T J P C E I _ D V T X K R D R W R V S O V V T ^ S w! !#!  ~ h Y V O O Q > J F O V V R K K [ _ F N R I _ ~"~, BWY=U~=o)~"  z \ R ] F T [ H ^ P C V N P O 3 O H Y D I P [ n ~ n k ^ W \ I L a [ U U J D I M Q : K O S E M Y H O P X Q = O F P S > E E J S ^ I ^ H R G S R V [ D V L O U Q W J D K G T J X ~"~+)? R~P~: (X!~ | T M P I P Q M M < I N K T W F J Q N I H K L D Y Z P E Q N G L H \ D U X F D L L X L R E J T Y W Y X Q Q d F O T Y P R I Y W \ G M S N H D U X R H P P S U M D N S E Z X V Z l!_& /~9~8~-~$~!  c P R H [ C X U J P K E [ U K B C K J i M B W M Q R F Q ^ J L P Y U V Y V D = R S R Y C M S S Y R W A ` Z T L K X R L R \ X L S S J \ J N I D S Q H X G J ] O G R L J K A ] Y X ~" % (!'l$|!t ~ H G S L F G F S Z G W E P M G A S N Z R G V M U D \ Z T G N N X J S P V H L G U Y > O J S Q N U M U E P = X Q E H T K H K C L Q D W Z M N N O Q U M J W F J Q _ U U J I N \ O O U }!8!~!~!  | [ A S H G M Q J W J P M M L W G O G K ; ^ X f Z M I T H K ^ 4 J M U O F S K [ F K V L G N > N K I E T S P W X P S : K = U L I O T K R M O T X P T I R V T K H B L U P I O Q P F X T a k w x e P I K M B a R F C O O L M R X S R K L D W N X W I O T Q < U R W L E U \ [ Y P P D \ P ] U H N P S < c J N K [ G I O S L \ R W X J Z K P P Y @ J R S D R Q \ V T C R V U J S W K P Y C K K V E O O Z N X O I V E L U G Y O S O S V ? Y G Q K M \ V E R < V X J Y Q S E ^ U Q X Y O ] T Z E X H J J E g L S L N Z H X > O N K U U Q T V Q N ` V U Y Z R I R ^ H ? J ? L [ M K W O K V W Y Q X H K ? F W A R Y Z O > G V V E G V K W J U E L O S M V I M R T V \ M P _ H D V D M U L Y L L ? U @ Q G K N U X Z J V J O O ^ I L E I U R B h @ O B N B R Z ] U ` R I I X J T R Y L J F M F T L J P X X F F Q G M N Q V @ V O G S R L Z P N V I \ L L H M U a O V K S E W I Y K J M O P O K N O D M K J R @ W M S R P U P M 7 Z C T K \ C R G E H G M N P H K N J E M O : A Y K L Q I N X _ W N U P K H N O R V R Y V I Z Q E Q K F H J K O [ L P Y E U I R W E U K U F T T D L Q G M O S G S Y K G = V R J T G V N A N I U R [ Y P A H P O = K R S G P C F Q Q P G B V I D X X D S U O S c S N G C K P O L S P O D H M ] I A R U N K K S K Q X P T R I L L S U R S W S W I K H @ L a K P D H J S B T K V M E S B Y V P J J O I P S M K J H N L S K U R J P P ^ D R V G P H K V J Z O J S U W F X M T [ Q I W @ X Q J Q ` C F L L S N C L I Q P W L O L H [ H L C W T P S O G W H K 9 J @ Y W V O M L W T I B O Z D Z F T S N Y K H R R H S P Z K e L M ` L B T P U Q G I O N G G V I J H U ; D Y R U Q j C Z R X O S H J Y W P D N X H B L \ G P Y F W K I V N K Q V ] F F K N Q M Y O O O I L J D \ F [ R ] \ M U N W R M O T ^ R R Y P O \ [ Q Q U K N @ F X T F D K W H J ^ D ; K O N D U b L P = F C P K L F L Q K V T H J R ? U _ [ G S Y ^ H P ; @ S G K _ T P N V Q P L = N X O K X S M H N > a P V U \ J J J D Z H N ] L Q T C M ] E D H A O J M ` T M P H S E R L ] T [ J K L W P J U P K C D U O [ K W W M J L a L T L \ \ G F Z N G [ X ] ` O Y T H N L K W T G V M Q R R W J O T X N N X ] P I U I P K Y \ [ I O @ R O W T N Z W S F R D ? R R M T L K F Y F S P @ J W T W Y J J P F H O \ S A A ; K F S K U M E W X L ? I R M P T L U X R Q X X A [ Z N _ Y L @ _ P S N > F R F M E N B T W P J ] X L Y V K N J S F b O S M \ O > K N L ^ O \ B ^ = P ` Y R G L L U U L [ ` Y V N T L Q O X D R Z G L Q E J C P O H S J N M N N N N O _ N W K A H [ = I H \ K R R I K J H K J R R Q W T R A F O Q W Y A _ U ; L L E X J P V ^ D O P I A J ^ ? O U X Y H N H W H G R K K N M ^ F K Q J K L Z S L A D U M > V J R R S N J Q D P V X B M J H P G [ T P P X V H ] ? X L I J X U R G C R R P W K O Q M R E F L S > [ J Y ] Y P N H P O L O [ S G V Y B L T E L [ O D R J N J K P T G Y I C V J T U R g 7 _ L W D T [ D K H S U I A R T P G R O T D I R ^ V H M T W R N H N X ] R V G R R T H = K ` B V R L 9 H K S S C K S L K F Q V L O W I I V P V K S T U P J T J D M \ G M Y H S X C ^ V M O X P X V I N T K N L S Q Q V Q P U G D T G K U N T D R W T J G E W Q I L V P J Y R T S G U M E J G P D C O C U P V M K M V E Q J ] M O U T H G K \ K N J a P Q \ E < W O J M M H P L H W \ = N Q L W N P D H M ] I M O M H U ` L S X : I N U C K O R M P S J G P E N P K L A A R R U Q H I U ] P O F S K L = ; E H P W L G S S Y A Y T Z ] J F Q T K N M V N W U O L R I R W H H B M S X H H T V E S U X i M L U G M [ M T I E Y V D B K G C K M C O N L Q X N H L S L _ V R D P T R K @ \ W S E S T M M S H N U O T P T ] W G T I H R X G R R J N Q H Q P ^ K U W X R ^ P K Z M X J [ N H Q K ] K J M R O T Y G O E \ X J H L J E ` P e V P Q R T b d ] ` Q P Y H R L K S C O ; W L W I P X S L Y K P P N F O S A N E O K ^ \ [ X Q M O Q P T L J P F S J ] Z S T ? M R Z Z U J F P U B M S L F ^ M J O = A O T C S @ J T L V K J L W F N < Y ` ~ ~!,!  ~ ] R Q P [ V Q N Q E ] U Q W Q b S K R R P P Q I ` S ; T ? G P I G I T b K L D G M H > R B L M K [ K M C V K S S L P I P K U S S L L K J ` V W S X E A R S J T M N M M W \ X P H X V y! "~$ #j"  ~ m C X W S L Z V U E B K Z M O > K H J T U X ` E E L H V B N G N T U T P J J O H ? D \ N > M E S F B K J L S J E M O = M M C Y F U X \ R O Q J H S Z C K V I M Z M V S M K D M M R ~"S& )4(V$S!~ ~ Z = K K E J F L T F M O G H F Q X S U J M M U c \ P O S J O P ] L M S L P [ b R W I U : R F W N I a O W X L L M X R J N T H L U [ I K T R E ? O O G H F U T O R Y F > V ^ O S \! #b) -~, &U"5 ~ _ C G M Q M L E F K X I L N N C B K C [ R P N Q U O ] P 9 N R Q O ` V u ~ ~ ~ ~ _ F L W N X J R C Z H U T F A M X Z Q O N Y N R P H O H F N U R \ S N S N U ? Z U V R N V P W f ~# '~+d*a%b"  ~ a Q K L U [ N K R Q I T O K R T V G I J H P N P R D K X S ^ \ V X B s! " #M"~!~ ~ d B F G H ] J R L U E G C K N Z T U Z U O B S Q E [ Y Q [ ] E S E P O O < P W L E ^ ` Q J J ] ~!}#~%~%@# !  u R Q V N \ a N O W N M F M F O S C B S O O K G I R J P P G ^ Q O T d! #e(a- +~& "  ~ \ W J K N H H Q L = J > @ G P N = N G Q B V Q O M V M M T H F S K M Q I Z Q K N P K R J [ Z V ~!U!~!~!  ~ ` D I O F U L O M J M P K K ^ U D J \ K N R Z Y @ @ F J U L C D M Z ~" '~5 @~= /A$~!  ` K G U V I Q R V H T b Z M G K R K G D F M ? H Q R U Z V B I H G V H I O M J E F G H O U \ H _ y ~ u ~ S L G R T P X V O E P L : I G B I Q E X \ V W I T ] O S K _ J D ] M K ~"~+~> P Jk6 &~!X t Q H W J c L U M b O I L O T U G E Z S T L U F W Q U M M S P L K [ L W U B Y F N E W N ^ V M N W K N X N P W P O J G K ] M P [ V Y X M ] V T L J @ L _ M [ F K W T O V L K K ~"U* : H DX2~%~!R v R K H I D M I T E D ` I M K G F W U R O S V g g _ K J ? P W L < @ J X O N C R W G E V Q G N W ? E D T L U ^ A S I I Q G @ F N ^ U O D N @ N O N X U P K J O \ S E V < S N T c!O% ,~3 2 ) #5 ~ Z N W O T E [ X T R [ O T K F J P Q D ] V ~! ! !  ~ ` J ? = H _ X N U X [ X S G N Z Q Q R F I X V N Z E Q M P N O J J 8 O N W N Y R U Q N T V W H T L G : G K Q J I R N I K Q L ~!~$ & %&# !  o O Z G G S ` Q O P M W b R M M D J W M \ ~!p# $ # !~ ~ [ P S N J [ @ U T E N Z P I T P E Q L @ H N A L T I P C A J P N L O \ A R K > D Q Z : P X L L [ W a ^ _ E V N K c O P J V S ~! !Q!  ~ p M J J F M T R K H A \ H M R O E W K M R p! #J'd*h(9$ !7 p O S G V ] O N R P @ G O I R J W L Q @ J Y B Y M T L V N B G M Z F L M C P W V R U Y ] Q O I D O T Q @ P L I X E V R Q Z P [ _ j Z _ S L X @ I I A Z N M O L K L R L R I X U V ~!~% +~11-H&o"  ~ Z U U O V W M P U L R S N T R R N P [ V M J G E X D V P M W L R R W 9 P J T O O W Q V J U D D H L T X P L E R C \ M U O F X C T P J K U S M O H Q J S < D H N H M B I F M P N p!z% , /~,~& "  ~ [ U B c L W G I R @ D K L Q S G J S O U H X L R O ] E T G Z I R T S N M Y H D O Q D G R U M O E U G O F Q T E J P N O R K N T O C Z V H C N X L a C N H F N = J N P Q R Z F V [! "~&Q(~'G#q!4 q G G Q N T M Y I P V > M K W E X O [ E A M Q K L B V L Q Z N U C O P T G W E F K < _ R H C N F M F W D F M J E P U T @ Q O H f @ O P K J O D [ Z ^ S S O U B @ W B J J A c K N M r!("(# "k!I ~ U S R U W M J R R V U N L H V N T P ] H O S O X N F Y D O U Y I H P G I Z A F S S H D Q J L B C M L E H Q I G P P K W = X H G N E F O J N O Q N H ] N Q F O M = R G U V I V L T N O t ~ ~ ~ s V P ? S V M K G L O P Q Y U M S [ Z R B P M O H O F Q P T Y M E T R ] J L I O S U I U I U G J Z C P U Q @ N N G \ Q O W P N G V Y V J A [ M L V V P G Y H J Y A T L H K H I R V F b R S ] ` W I H [ U H Q N [ @ I V \ R C N @ Z P P P H R V L H J ` Y J ^ N O T E W L P T P H S E N G W C G Y U O R N L E ` J R J Q E M M O P K \ L K O N E P P V X G O Q Q L B H I Q Q L N F O P P @ D _ Q U P [ G N X D c E O U S M R R O I M D H [ W L M L @ M S Z H Z T L O V \ S E L Q O T R ? P M Q _ B U J I A N ` H U L I Q J R J P P L P N O H S I \ J X R T N V H K \ E C P \ K E [ S C G G I c O L Q O Q S X S O P R O S ] N N M S \ W W L G J L S E Q Q R H J d @ I M T N G B M Y W C C E Q H H K N E P P X M T Q [ A Q : M O R \ F X V X X I 8 F S Q K a I ^ ] M A E K ] ; I W R W ? M R Y O V M Q N O I c ? N L F \ I X ^ Y C T T T I J ] J J ^ N X B T S P R L P _ S Q N Q C B ] Z T S V K V L K Y P P Z ] R L O P @ E X P Z \ ? S P M O X F S E M I Y U N T S E c K B U ` > ] V P G H K X A A P E H G P O W S Q I L N H M W K R \ R X [ T Z F N P C N R D P B C P [ X M W W X S F K Y J U O Y R H U Q T N L S F J U T L S [ T J B M A E I \ G ? B Q J c J G R N Z W D K G L L ] T K S F H \ N T O Q T I M P R T I P P V W T M ; Q K F @ J H O O ` [ S I V N Y Y D Y T H W L R R F M Q H R Q G J T N E W I V T O V M J L M Q N [ \ W O J O N S O ; l T P K V J N < C P N P M J W U _ W M N ] J H O ] N O F T S V R K K X O M I H Q F T K T P N T P I A R I Y T E S Q Z R H N T ? [ N _ S L R S Y M I V M T Y N Q G J U O H K K H S N O O M ` L ^ L d Q K O S V S N J Q T Z K O T V O R J V S S < [ [ @ U X J S L R W I F R M S D T T N L D N O T R M R R L P R L M L S U S N J J B N R D N C L 7 Q S Z Y E U S Y H e E F G X H Q I G G @ V C G M P M K L Z a M W H M ? P I L V V L L Q T V L H V [ X K M G O W X a M R X \ N W O ] D W S Q = K G ? Q R F D I L J B J N X Q A S \ H L U Y R K E [ I L P R U ` Y S U R K F W U R I T R F O N Z H T V C ^ P X I L U ; Y Q J Q K K G K T Q K U Q G \ I [ Z P S U I M \ b K J X J U V F S \ E J X > K R G W S M M B L L N U O F A L P R N I P _ a M J ] J W U a U I d S H P B K W X S J O O Q V M R L O J Z Q J S P W b V G C T R T Z P c C B R B U J Z J H P > S A 6 L X U F P N M S E R J ^ T W G T O O W O Q Z R R T V J O N O M N S D Y J ] F I Y G P Q L R e T R ` S M F N J Q K L N R N H H L \ W P X M \ Q K L L H [ E ; V Q P P L _ K E M J M L N S I N V Y B A N G U O S U W F M M N P J L W C V Q J R M P F O ] G O W [ E _ Q