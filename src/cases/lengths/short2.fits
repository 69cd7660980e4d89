SIMPLE  =                    T                                                  BITPIX  =                   16                                                  NAXIS   =                    2                                                  NAXIS1  =                   60                                                  NAXIS2  =                   44                                                  EXPTIME =                   15                                                  DATE-OBS= '2027-01-06T21:04:30'                                                 END                                                                                                                                                                                                                                                                                                                                                                                                                                                                                                                                                                                                                                                                                                                                                                                                                                                                                                                                                                                                                                                                                                                                                                                                                                                                                                                                                                                                                                                                                                                                                                                                                                                                                                                                                                                                                                                                                                                                                                                                                                                                                                                                                                                                                                                                                                                                                                                                              J M I B \ G T M R R W A O ? E W Q X I V \ T > I I A S S R Y L J P R J V T V Q W K O O M [ O H [ W L J L S K J K U V J H R S T N S J N X J M Z Z R L L O M I N L _ U H Q P P H M U T Z ` O P H K M \ O S S M H O U H U ] K C T Y K N ] K E S R I K E = L N O E F L V U T X P Q C R V J Q L H Y Z G L X I P L T Q Q J [ \ [ Q b G T J Q ^ K O M W J : K H E J O _ X A N W R K S J M F S O O G N X Q H Q V K D D S V Y ] I P G X G X Q N ] S G Z E @ M H M Y Y [ J @ N Z N I P Q D N T W K P J N L U O R R Q P P I @ F N _ N X N ] F > N ^ O J N R T S G O S H F K W U P V R A S O N H D K N [ O K P T J U X O K T K E Y L H R R T S S W R E P M A K Q P D ] U ] N O S = M N X M S N k ? [ H @ O P M X K R G U Q Q H K V P S S H S T R \ G J Y K O b N N S O N N ] Z Q N O Q O Z M G H E S C N W S Z @ O Q > V R I P M G O K I S U V K N M G @ Q S E K Y F J F M I A L U V Z J W U K M N K Q I I V S \ U I K C T S K X F E B I N I V J I M R Y M V K X P K @ N O M I Z K U M M N R \ N J E [ Y A W B G S Y L 9 B T \ R F R \ S Z K Z H X F E Y = M P W [ R Y ] K V O S Q A Q P S U H D O Z P L L L X F K K P N K P E W W A G H S L ? U Z S C M M O I C [ H J U D ; U Y H O V T I T I N S V W A A E A Q R M S P h ~ ~ ~ b : T M D Q E [ R P N O N G Q < R E L O G V = R R T d N V H O E Z K N G N U S C X R S K H [ H Q G F U G Q L R f ~!~!~!~ ~ d R M L P U ` U W C N N D f U P N = T M X G Q i y ~ ~ u U K J I H Q O T V O E Z H L Z V S Y S K D F L R T R ~!~#~$~#~!~ ~ g R H L F R L D N R Q D ] ] S V R K ^ a M ^ ~!^!~!~!  s Q W A ` W O Q W O C G R Y R J G Q I T I [ M K Q X! "~& '\%~"~!  X C S L P O V O O > M N X R Q R P N K I C q!.# $ #r!~ ~ X X O C U L W J O X M R a S O X J D F L M K N _ T ~"W% ' % "R ~ f Z L [ I ] P X C Q D X P Y D O Z J I E W ~!~$ %~$~"~!  k M T N G P S T Y T ^ D K L W A R a T R J S D R U ~!A"~#Y"w!Q ~ U I Q J P W M P K J R P d S K J R X W K R ~!V#D$~$ " !  k I Z X J V U M @ X S B N N L Q T L U L M P N G Q X ~! ! !  ~ ^ M P I R Z S L L V J V N V P P U L M M > P X ~!y"8" !  y \ K J I O X [ @ L Z T Y G K L T O F V G V R X L S D V V m s Z S T Z K X H M X P C U W M H X P U O F G A T G b ~ ~ ~ ~ Z L F W S P R A U D T A X P W T N U L I [ M U J I D R K L S [ C [ [ c d B V U G H b P L ^ Q N L Q R N O Z a _ P V ] a [ I X A I @ U I X D K G M T R V C N Z T T ^ J Q J X T I E M T 7 R I Y S H G Y U S X B P B L D I M F Y ^ P M H _ Q ] U N Q H G [ H S H N A ] ] R Y \ X T M I F O G U ] J V [ G R D ^ P H K L I D > R c S P K M S S S R M L R T H O S S G Y L X P H R K U N [ X R a P Q T H N V K S U P O ; E _ P S J F Y E @ Q N Z T H [ F L a E S V P Z Q c V ` > Q M \ T > Q G V N F ^ V P H O V I ^ R R M O A A J P ] N E A V R N O N J \ N X M N M T P X O N R Y R Q F A O @ I K S L ? X X N O V F ] J O D M V L M N @ H Y F F N B K S L K Q M N S ? Q = ^ O Q R U O ? R N S S M L C J ` Q Q B D _ X X a M Z O O B O M W R ] C @ Q F B L Q O X S U J I D N Y W c R S G J Q M O V P Q P T W L M _ \ R L M N M W O U P M < O R a R W Q F S G M Y W ^ ` Q P H J S E M E I H I F P 9 K Y ~ ~ ~ ~ ^ X F I Z J [ L D [ F Q P V N X U ? @ V K T N B G H X P R G T W T N L F M a Y Q S S O W X K Q R U N R O K T j ~!~"G" !! ~ T T L \ E S X > Z U X F P \ N X M B C ^ F W U Q T H U ^ S ] R I = J B E W D K M F M H X X O P N M O J H ] ~!K#B$~$_";!  k S O U Q F R R Z @ M R I V S U O V P F [ P d M B Q S > P X O X V K O J K Q G ] D N K S H C J C Z Q P M ] ~!~$]&~& # !  ] O R J Q O D G S _ Q Z Y I O G N I L O H D U X S E Q D Y I V D N O V Y P a K Y M ] V D Q C V P H H I ` J y!C#J$~$a"2!  k W U V C I I N W S K : G L Q Q C \ S O L X M G @ K G L I H G J H ] P A X W T F V N L Y O P M O I E L G I j ~!v" " !  ~ \ @ S M P L R P Z S L M B ] K R D ^ X P A J J Z P E U I T R \ P O M S B Q W I P U ^ T L ` Q S S O O ] M P Z y ~ ~ ~ ~ O T L N N R M U G K V 7 O ] N K H L U D R I K S K E ^ P X R O I F K J R F M X P > J N T K L G T J \ S J P ] U P [ ` T A K J I L W P F N W P P P F > R K N H O O Z V L [ Z N G H Q N Q X S Q ? L I Y @ R O F ^ V D I N H Q P D Q I P E J @ W J S C Q W \ R U ; T J P \ M O I J W H K O W G V f X a U M P W Q Q Q T I V Z X D O P F O S F Y V J U F C M R G K I J Z = Z W H S ^ S M L I N ` W ? M L = V Y E C U c \ R P Q V B H D Y \ L Q P Y F [ M X Q M R < Q M K X L F P I a [ H D X @ I V = K L G S M J G R T N U T S N W 9 G T T N R Q H Q P Q I O D P N K Y I U R I T @ \ < S F R I T B R S X [ R G R F H J U J M N F A X Q P L P C L E N Q W G ? T W R M P W E S A N R R U K U < K \ \ M M I P T W F P X L E S X P Y S D M Z J @ P : N K P C E ` X Q R Z _ Q K L R Z X J H @ O D K S X Z [ G R Y Z ] J ? H V Z P M A R U O B Q K P J d Q S N J I ` V Q ] P Q [ X D K Q B J a T X F U T I W \ M M K W G I P O N N T R O J P H S L T @ H R E Q B U Y V W @ N U T O O > B K P P S R [ W Y O U S X X N T L H Q E E > L ] E R Q I @ L O I N S O ^ E ] P Q S E : Q W V N \ M I Y I S M R O H F P K X S X E I X V J B P @ X H C Q N L H Z D I O M Q H V X N S I I W V U X U A G R K Q R B M L K J b G M H T G K J K U H N N W E H S M V R M B U ] P S N M M A F E M Z V B P D R L R Z H S N R f M N X L F [ F T B L R U K Q D Q P O N R K H B B O J L R O S d O D X C H H J Q : ` A U K W W N ] D O C O J R T X V Q U W J R E O H T U M I R X I B ] N \ H Q S W Z E M N U L L ] V Q G V L L J F [ ? K V S R [ Q W S N U F L S X E U T Z \ O F P O H R J V @ ? M T C R X C R > P b L U L K M H G O Q C Q Q Q S A N H O N U D _ M [ P E T N R Y R L X F O V S Z X K U I G R M V J R I F