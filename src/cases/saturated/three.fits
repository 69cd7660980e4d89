SIMPLE  =                    T                                                  BITPIX  =                   16                                                  NAXIS   =                    2                                                  NAXIS1  =                   96                                                  NAXIS2  =                   72                                                  EXPTIME =                   60                                                  DATE-OBS= '2027-01-06T21:01:05'                                                 SATURATE=                25000                                                  END                                                                                                                                                                                                                                                                                                                                                                                                                                                                                                                                                                                                                                                                                                                                                                                                                                                                                                                                                                                                                                                                                                                                                                                                                                                                                                                                                                                                                                                                                                                                                                                                                                                                                                                                                                                                                                                                                                                                                                                                                                                                                                                                                                                                                                                                                                                              _ J P Z P V T M S E L E C T P O K H N H N N S Q S I T S L H Q Y O G Z X G R A Z d N ^ W V ] U \ X W U Q T V _ > M R M S H c J S F Q L V Y R I S W M Q R T R A Q ^ S H J M I \ Z T Q X L S R : E W F Q T I I T D I _ L D Y M N U M N @ U S H R H Z M N S O G F @ M B R Z X G Z L D U P M Z N M O N R W K M D K X K R P H O J Q N C V I R P O H J \ M N P E @ Q M Q W \ K N X E O Q U I K K A Q F Q X S a N ] X O M I N C P N N W G N [ J H ^ K J L O S T N W O I M F ? W L b G R M W I X L J S Y P P U Q ] U S N T L U Q M O N L U X [ U B S J Q P F X W N M T R Q ? V Q S T [ R A P M F O H A P > J V \ W K T N L L S P X T O \ W T O V Q ^ W M V C T U K J G S J Q Y M \ M R U L F D E R L L C W L G X R Y H B M D U X G = D Y U B I ] T M R V K ] J R T O W M Q O E X L Q R M V G I Q ` M E D K ; M L ^ [ a R M S F T U J Z L S V V O T X W N K Q M F G Q V O Q ? U I F G R L O J F S J M R J S Q L V G M G K G P N J U F W R U X D R V W U T W M X I ; Z R R M Z U C N L F J Q a N E I X M ] O Y T J H M > S Q H Q T L U D V X K I M R Q : G I H D C O G N T T N O S S J L C T L S Y ? L M X W D O ? J X L P X V B H I X X T O N S F J R S S V R F C X T I J R T O T A O W S ] R M @ Q Y @ Y U [ J M H Z Y J F J D K H H Z N J T _ F b J S K E N Y O F G X D V J D N Z I P N M K J H M R J Q Z W Q Q E [ R H H K E Y N Y Q Q O I O N R _ K \ H N U T I U N W S C K c d W D M K J L J N H O Y S K F M N T F O V K B K ` \ U C S S L W P M U F R P K R R X I I W T [ T V K U L H J C T O R M \ I B G a @ P N K F K X I U Q S [ L N W O _ O R O X = [ Q ] R D _ T H O P J S U H M O 4 N [ O X S ] S L E S O O N \ J Y M O F 8 V D I I T P O V P N ` H P V V Y K U Q R G M E S D D X P T J I T U T F M F R W X U R C E Z V > D 9 W O _ Q B M A M K ` J T Y D R T K T S F K V Y L J L M M V F O E @ d S B @ L ^ U W Y P S J R ? H V U T c M P O S f S L V U O R O Q T F c R S T P K P L Y T K T P K I M H [ P P H T B N V N Q R I S V ` ? P O L E U Y V b Q C O J M Z M X S N N G [ X [ E T O S K D N J F ] A [ M S K E O M M I R M V F V V g O U = D R N J L F S M D J R S R H M H X P Q G L N = N d P N I P B B J L ? Y U P ] W F S H W G H [ S M N N ` h ] J Z B V H J ^ E I C T S S F K ? : P L ^ L N S I R N W I W V M S J _ V i { y \ T > O G Q V > H O Q T I O I F H d G Q N Q P L L \ X V W D S P M O Q G C a I F W U G O N I : \ H P T Y J M ~!&!~!$ ~ c L A _ W M P @ K H : W S W P P Y O K Y V Y Q ^ M U N L Y P Q L k! " "~"@!" ~ P I W : [ F V O B N G Q N P [ F V _ Z I I R L Z = J N I O V B T P P K B L N _ P O U P I F E O [ Q Q L ~"\&~*Z'~#' ~ U R O T ] T B ] D T [ S ` I M S K L ` N = T C V C P S O Q M Y ~# * /~,~%~!I p C W O H H R T K \ W O E W S O O M W ^ O e [ U J ^ V B J R M I R S S P O H Q U L T O L S V K T J : d!~(]9 F <M*h"? x Z Q O M Q O I ] H R J P Z S M Y S S E L = E E A S R Y V S \!~(~>2P~G~0 #U ~ U Y Q O N S M R E G i V Q ^ M E I U J S T Y O F Q I W K M T L C S Q M M F R K X J J \ T H X U L N ~"~/\O g~U~4 $  ~ X M M R N Q N M F e M Q T R U g P C X O I K S N P K R Q P y"a-nMdj [~7{%3 ~ W M Q I [ T V K Q Z V T O C [ F @ W N I M K S a ~ _ ^ X E B L G N L J M L A Q Q R J O Q N L T J > ~"~. L b~S 3 #~ ~ V _ B X J I P X V W O S M \ K Z W U U V J Y V L K G P Q T d!~*dB~X?Nc2I#~ ~ \ T K R O I Q R O K W ] H V P W K \ W M R Z ~!:!~" !  w Z L H S X F M L R R R M T N J N I L ] [ R h!x&~4 ? 7~(~"  q V R L R > S Q R E N M J R A L L J Q Q W ] J N ] L D V L M R! $i-:4c0~&~!~ y M M Q X J ^ M E L T S A O S F M > P J O N ~" &h+~+ %=!u u Y [ M G O @ J X O W O U B Q Y Q S U K L g ~!~$~'I%z"S ~ O S D P V Q [ c R ? [ T X L S A T A N I ^ R D Q V S G Z H E O l! "~$ #]!z ~ a M H Y I G W J Y O \ S L V Q ^ S L < P J d! & 5XH E~1 $  ~ J T a S D O T R S R A G H G F U X R T H Y J u ~! !  ~ ^ Y X F C V \ M H : K P K \ N V O N F O K E G [ L I [ G P O U L S Y w ~ ~ r i Q S F E X L Y R Q F \ \ S U N F H L P L E f!~* E9f b >)'L!  N V L H P O L M T ` W L L O I L B R Z b L \ R P S d ] P C J V _ M J K P B L I R L J O C L ] F Y R P ] N ? N B Q U W Q I N A K U X K Q R Q V K E I B H K L L B Q J O N M F P S i!L(~A ^WY~; & !  \ N Q Y > J L Q > V I V S S S D K N S T B H V H _ E H U N E S ] S H _ M T U I X \ R b O P R P G N C B Z R G A d N X N K Q T W J Y a G f R B A V S H Y Z O M H _ O H J K ] H O b ~$ ./:'9 +~#  { ^ ` ^ [ P [ D _ [ W Q O L N R K [ O J H E S \ T V X B P L Y T [ C ` L X F L L M T B T N N Z A R R W G C L H R D T K N Q D S K M R U H _ ] H O P [ F _ W Q E P R I M L ] A Y O R j! #X& %~"p!  T V N B N L ` X T O Q Y V U ` I K H K Q ^ M H F ^ J P M N I N I N Q I B A H F Q R R K G W L U B X R G V Y J L ] I X M Y X U ] W R P W Q M N T H Z S G \ V E > M M U = Q Z I O P @ U h ~! !  } Y P E J I H O \ ] O U H C Q T W H Q U K X H [ I M L K c \ J M O H L Q K O Q F E N N J Q N V T E G P E R T R A X P T S X K P L Q G H G E M N T X M J F R J J ] J X Q K P U U J S L P O a H T I D R R L B W \ K Y K X H D T H P N M J P 7 V P S N H ^ H ` M E P G J J U \ X N D Y J T V Y J T J N Q D L W E B R P I T ? J R F G U E S H b V K I G R K R M R W H I X W R R V R P M F M D M J T L G E T Q U N P M Q b R V V F Q _ F H Q N S [ \ N I P M V D Y Q U L S [ H K S S N ? U [ J P O T T Z P M F P T Z g T A N S N C T K D N N M L V U M J O U T X \ Z [ N G E _ N H E N V H M O M H R O O O O O K W N d Y F N S M J U M W P T R H F S V C B N P X R L A > O ] N O Q S X ] Q R R H ? W H R [ M c X J I S J W E R N I T W Q M W T V ] D R N H W M F U T _ g Q = \ A R N R P [ S C W \ R M N T M X K P V G = M ] K G H Q J N Q N > ^ P L [ [ M R = T O Q E R N J Q D M M W E G U B N M P O H P G R W C E O S J M N W [ ] L S O H H S > U I R L T I J P R M K O M N V O S N I T [ A O I Z I N F J O R W J N P M O V ] E N R Z L H @ Y F H G B S Q J G N K K G J M _ I P ] O U [ B M S B N J L U C D G ^ R O ? T N C Z Z N V T R _ N X I V N N b O L J Z J E M X B T I D J E 9 W I O N O P R F T U P E T L S T R ^ J J H M [ S S Q I [ O L D L M J W P F W M J U M H V T T K @ T Z V O D S @ D @ A Q O P H D O K E N U J Q N T R X V F U K J L B S X P T X < L I [ N P J F C K M P Q J F K K T O X N S T E T R M T K S S O S X P > U \ I K b E K b J U K R Q X T M X Z N L J ^ C A O K P L F T > S P V > B I U B W E b K H E Z H M T M Q Q W ] O P M S V O L V U = N L H U N P O O M S L N C F Q G L E N O K R N R W G T V I P I W X F X S V X N U S E J > L Z R I S T R A S L H N M K P S P X N S Y G Q _ R H N O P W O J G Q P T T U P \ H L \ K c M L C W Q A ? K F R T V N U R S F N R T T P Z : X R S Y K P G T T T I T J R G I B > S V P P C I R M I I ^ ] E W C L S G K C T \ Q V C Z U E : G L L V U R Q R B I W [ Q R X L V I B Y U L [ R U F W W P Q O O I N P N M V R C G M R h P G I H V R S Q I \ P I U M S G H F J T P N B \ V R K R U J Y C S S J P N I \ W P M N Q P P K S X R Q Q U F N U I H U L T H O M X V J Z U ] H K @ K P W B ? F F V Q X N H L R \ F X O L X M H U > E V ] I V Y H S R I M \ M N O E [ G H @ R I W H N O X Q I T P K R P H S L S Y N V T Z Y Q F X M S G E T [ D V Q V N T G V E U J [ T M L R S [ O U H [ J C Z O = V J M Q O N O V N B B V R M O T I N Y L U P c \ Z G W S K U U O R L H J H S R P M M R F H : G E O G L J P R N C I M V c L D G L N G P N X T L E J J U J W ] K Q J N Y F F ] N ] O M M Z N ] E X U O W [ ] Y V M H F K X I Z H C N Q N E T M L ] Y D S U R S Q P T N K [ Y L R Q M L I Q a N L G G L ` S U B M Q S R F Q M Q 6 I a M M S W R = E G Y K H N T J [ P G G X F N R V Q _ L E E G P G W I E M X M S @ ] R M T F D D O L K S Q B J M Z G L Z K W A S N O E @ O H I R T J Z ` M @ I R P J U F M P E F N R D L N O J a K [ M I I V B P @ K A S S V T X N Q J V N W K I > E Q K A J J F D U U K \ L U E O Y O E Q B F A P W F B J T L @ O X C P L L ` W A L X U Q M I S c Y F V V P T S @ J V X [ P ^ G F V G W U F S K M V Z ? I I D P I U G P U Q _ P K Q ] N E P W R P N T R L J O M P R V C J O T K M V I I J \ L U T W S H G T F K Y Z M Q J K O V K L O F S I R Q N P J R U K I E O M = J I R P ^ K V @ R [ Q X S R ^ @ G P R H R P J U M X Y W Q V Q Q L ] J d L ? S A [ N J L S A U C M V J S R W U P O W V Z V P ] ] T Q V \ J ? P ? X C V C Q F L E T V Y A F Q L ] L M P P \ T Y L I H a Z ] L A B O E R R > L ^ X A N O T J X D J F T O ] Q W T G T _ A O A = [ = L D V V i ^ G ] : R Q U _ R Q X K G Y \ D K P Q N H J f C T V ? A O K I N S I A R I P K M E \ H R P ] ^ Q T C M L J K B H f D H P ] U @ L O T T J Q _ T R @ M S \ G [ V Q M M M M L ^ K J J G T L Q A [ J Q U W Q T Z H Y U E N E K B W W T S V I > R O ^ T Q Q M V F W H P T R P F G I R Y L N M ] ~ ~ ~ r f S U Q L O R T U J U K F P K a S I [ O H K H @ X M Q C X M _ [ Y 9 F C G J F W Q @ G L = P V Y I R E T C X N R K ; G [ M < N G O G N X ^ G Z K J S F W D ^ K M T K J O S Q _ V K J O ~" #K# !t ~ U R H F U C W ] U H R O P M T H J H I A U M V ] ` X Z \ P G V [ S P R D E S ^ G W H I S J S R Y M U J R Y L [ @ R S T Y W C H O H L H ? O N G M E F I > N G I G S C W I F E ^ R Y ~" &b*}) $6!, ] Q ] V D W J K L S U J S \ F R W Z O K L M L G I S [ Q W J R U K W M Y @ V S K U A M Z S _ R ^ T M U S G N N U K F M M W L O I W Q > Q E L C J F K N P \ R O S a I \ L O L O L Z ~# )~0~.~&~!~ q V ] K K W L S M K F : Q M J J N M O S Y M B O U O X > @ F R K A E Z K \ f W l e E S N L L X T > < O J K L F W Y N E A Q Z N F R P N T Y I M Y I D O U J : T M K ` U U ] S G Y O ~"s( .-, %r!t p Q T R R S F Q P M B J R L T K J R D N J T P R F _ K I K U R L ] P O K ~!7" !~!  } K W Q T \ K L R M O X K M X J N = M P \ L R L D H V M Y T L O G ` K X \ R W Q S F F M R F V V j!-#i%~% "c ~ U K [ F O F L ] J S T L R G B U M M X X U I D L K Q ^ P J > P O O O Q ~" &j+~)~$9!1 b J G D P I N Q K V W R G ^ M D ^ N Y K A D G N \ K d F R W H o R K V C S O R T K D J A P ^ \ b }! !m!9 ~ ` ^ S V S W S K H F Q Z Q W R Y = Q ^ S S ^ Q Y R I P F \ P R M D J Q S! & 5 D{?~. #( ~ J S P M Q O S O F Q T E R V Q @ K M I M Y B N H S J R S O K N U O @ O Y ] P G O U ^ H Y X J O O E c o d b J Q F T O D S N X V [ O V M G < M R d V ? Y J ] \ L M P K 9 Q M O H i!~)~B,\ TG6~$~ ~ O N F F N L M Z J J L P X I H Y @ X F L H U E c P D N R F V U K P D V T L N R U E @ S Y N I N H R a N \ N H K H E [ ] D J Q M P U W Q Q O J R V V S M = R V R X R C D G N < O Z!O( ;qP5J~24$  ~ R U [ M @ U P T H Q R M C K X F Q E N P U T Z S J O H L U V G J W Q J O O ] < P R K I R R W F R k I ; U U L E [ T L R W O P X R T V ? I O N S L H Y O G V J R V U N @ S Q X L i ~#7+_3Q0~'~"  t Y N N W T J S Q H G H V = Q G Z O R S B N g ~ ~ ~ l Z P J I [ [ J B N F R @ N R F P Z R I D N Q Q R M E C O B J T J [ G U L L O \ S I Y M N S L K T S M D P M N X W R S ^ F b S [! "~$ #~!~ ~ V O P Q W > U L T @ O G O X M Y B > U V S e! "-# "~!+ s W O O F N B I M J U M N E U [ V T [ K M T J G I N J I W D K C P P Q H O O G R E 9 B J N X F K Q E [ L F I H K J S I @ V f M j y ~ ~ u ] K K Q C X K Q M O S R ] A X K Z U M J T Z ~"~'~+i(~#S!  b A K \ N W X I L X U G F J K V _ ; H R W ] B A T I L @ D T T O M O K N R Q Y D B F M T U < N Q T L [ M U O H L F H G \ M C A j N N > J S J _ X R R O N G K O c D [ V ^ P A Y Q T! $~-~530?& !M e \ N W Y 9 T Q B C O E Q K K U C P Z L ? E W I V \ Y S S Q R H L Q F O Q Q T K R D L Q B ^ A ` O X N I F J U K U P M > > K O K I A F V R G K W V R @ T Y R Q O X M C S N K = N ^! $P,~4 .~& !` q U M Q O ] a ] M R E O ` A P Q E J T U H G S B X T C X ` O U J M G I N K P L N Z M Z L N O Q U Y I Q M F P R J \ O J R G R [ N M D > Q J S B H G M U U M P R S U W Q P W X ] Q Q ~";& ) ' "~ ~ W W F L C Y L O N _ Q = K I M X P H M L Z T S L Q K Q S ^ M H E O R K V N T D N K [ P S C M Q R K P S G ] V G M D K D O R > I d E R T T U E E P C ] J [ K P J Y G I S ] U T L 4 N _ ~!~"?!~!  l d D P T [ N Z K G R S U V A E ] ? L T P ] K J D N L N S D G L K L U W K R Z N B T I N D Q Z F Q I T \ Y Q O P E U [ b U Z V S J H g V M B S K b V W Z O ] K X X O P c K N F K [ : G k p ~ s P ` C P I M O S D L c N H a I X R D = T S K ^ C J P X L M ? O E C A S R S \ R C K T J > U U V B P H I U ? W Q L L E Z I S G L R V I K P W R G U L N G F V D U c P T G K K I M B ] S M Z G F W _ K W G E L Q ^ ` U R \ = N R V A N M I O M F J X T L R T B P M K Q @ H L V S K W V E R S M U T E Q W M S X S R e S M U U @ J [ > O C M U S X O P O J G ^ V I T @ N L I C U S X D \ Z P U T D K X T G J U F R O I K F E @ ` F P M I [ R < K Q X : H Z I B R Q H L Y T P N O I M G R F P W M L Q Z V P S M M J F V N P O G G V O J F W I R G H M U N C W ^ P I N G J O Q W @ Q ` O T [ X M K T _ X ^ Y L O G Q H Z S M I B G P K P Q J T I J T X H W Y R W Y U O I Q U V V N W F B K Z R \ J G N @ I ? R L d L L S P Q \ L S L N T G P _ V G S N L O B F I M < O O P \ U X [ H R _ I ? N Q L Q G M N S J D E L W F I G J I L I _ \ Q M S Q U H S : R Z L U V W B K W P U T G U W M S M S E I M C C N J A Y N M N I N G M K C I F R Y J F V R [ O > F T K K U V B H O M G J G V P N C G H U Q W L S O [ D Z C W L P C I G N Z H T ^ N @ M T I R O Z b Y Y J U I M O ` U G O K Q L L \ P Q H C E V V L P [ S @ K \ C ^ R V P Q S K N C g @ X M D K G P W \ L H M Q L R W J P O W N O J M X U N N W Q R @ M K ] K G I V K L O G \ S R Q P K J I J Y G R V Q Q D P [ ^ T U T E J N Q I d I O E J C U @ U C B Z Q N H I W J X O G Y O K ? V L Q Q a V N \ O T D K Q S A W R G W T R S U N M E M U \ Z G R G P X h N L U O [ F [ M J N V M _ S Z L L M W T V O H W I F E U L I L F C ] P W V S W D L F C R P = O [ R M X S L O O M Z Q Q J U P L L M S N L L Z S F F T L T D V R V J P L H I I [ N ` Y P O Z M K N M G S M E Q V O ; F ` G P E V [ R R R S N L ^ Y M L I B F U U M W \ H H N A M P N P @ M M Q J X H T Y T U U W V V I J T Q O M G Q R G ] O P T K M Q U F = @ N J O Y ? L P L R E _ J Q R I M R U H F N T @ U U R V < G S Z U X L P R U L R S R Y H < R L @ A Q P W Y N B C J W E T H K [ J K I N W V I R X = Q O U \ I @ M E T ] @ R Y Q Z O T _ O K T ^ K \ H J R f Q J G H U S J Z P N R S T > K D T O D I W C U L G = _ Q Y P V W U Q G D R P J V O H H Q J H \ Z T L K V V P M G E E R T X P \ N O E Y Q N [ c L M G G L J E Z L E ; Y L K X B I S V S R Y H E G T N X L T J R N \ R I C B L Y M T D a X S ` V Y T U Y I K D \ P K I S J N L X O C T T g K Q Q C V T C T Q S Q T Q L G B Q U O Q R _ D H R e G M F N K > Q L V F U T J V D Y N E L V Y P = Z U S K Q J T b O ` : N R R R V @ N Y M W P F M @ [ M ^ K Q T Q Z D G C N @ H I O T Q S @ ] K M F E H K N G