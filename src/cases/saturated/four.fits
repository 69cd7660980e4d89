SIMPLE  =                    T                                                  BITPIX  =                   16                                                  NAXIS   =                    2                                                  NAXIS1  =                   96                                                  NAXIS2  =                   72                                                  EXPTIME =                   60                                                  DATE-OBS= '2027-01-06T21:02:10'                                                 SATURATE=                25000                                                  END                                                                                                                                                                                                                                                                                                                                                                                                                                                                                                                                                                                                                                                                                                                                                                                                                                                                                                                                                                                                                                                                                                                                                                                                                                                                                                                                                                                                                                                                                                                                                                                                                                                                                                                                                                                                                                                                                                                                                                                                                                                                                                                                                                                                                                                                                                                              P N M I I ] I [ N ` I J M [ L R T < E Z K ] L L U A ] U C F X R P _ I W O Q Y P [ M T P R T V X > K H F V H H X R K Y F K V X K Y K K P L S H [ Z [ Y B N Q P L W J M B D E W U D U I N O J D O V O \ N Q W H N M M K B A M S Y U I T Q M U ^ @ D H D R ^ O ] 9 U I [ L U N M H W J U K B R A A Q M T Q E R I = J N S E U H W ] K D T D T ` J P T Q U T S G W Z V T F ] M \ J G J H N Y P U Z J b N A @ S H \ I < [ C W L Q G I I W @ P W T a e W Q K B F L P @ = I Y Y V L A O J Z M K X N U K N M Q H H S A M E D D H P Y H R W G I R \ J J : G D F N R Z J F D G L P H K M ^ M X I V C H Q A A G L M J O K \ C X P F X [ E L H K ^ N T U F J F R P B P P \ T N I F ? a I W > K R Q M H L K D F N R N V Q ] T K C P N T O R K E G S M ? Y F C K H N K H R [ < H G P O O A J K K B C H \ P O N E H R N U B K X T B T K Y D V K K V E D A 6 X F S \ J Y d U W T B P K O I N N H Y S T F ^ J H P S I a J V K R ^ D = [ E S G I > T H M V Q G P J K M X I J R R N K X W ? L O K M O U R J M ? R K Y Y W Y A H K G M L Q M D O R K X J G K Q X Q V Z F O V Q W E E C ; Y O T F C ^ a R ] ; V X P B M J M M Q \ J d = S P F K U S S L K S T N G S M E U T V R Q P X E Z L U J X G Y S F Z D P C X J ` F L D K N G F H Y I L Q P E X Q L I O X X ] U C R H M W E K S L U M H K X J R ^ P V Q L ] L T S _ L Q N S U R E \ R ] M I M M S Y N P M V H H J F R K G N N V T P I G T > P T V F E R W Y A I T Y M G L B S N W F M F a T F Z G N Y E U F C W H K V G D P J M Q T O B M R S V O J N K B E R N O G L W 8 S K U C I ] R J \ I Y R ^ V T B E M X U W [ H P X V N B L K F H D E P T O V K U U A Y _ R H R M R T T S F K R W ^ L N X V U R O Q S N R M J W I J N K O M P 5 N O W P X E S P U S X I H I S P P B F Z T G O S U S E W U T @ U Q U ] K L L L N X B ? S D R L G D ] C S Q P J O U V W Y G K ] I M V X G W ? M J F ` Q K B W N L Z K O B S I ] K P [ J Q H \ W R K N G ^ N L C S _ U [ R I O W L F D R Z N P T J R ? P G [ O O O W _ T Q U H S ^ M ? F G \ O G [ T Q S C O K [ C W F Y M C O U K L J H W S C E ] O T X ^ O S P U P N O N L I @ L V D K \ K X I P B J N N M K Q R S E I K P S K Q I L K F Z P O M P W M O T G Q U D S X V M U V E \ T E J ^ S ^ L D G Y K R P V G O F G S W G ^ K G K Q J P Q P L O R P U T Q b m M C G a F M a J V G I ] J L S C I L ? @ J V V L S P ? P @ [ J E J g Q W Y [ V O O [ A Q L \ J P L K P E M L p ~!  ~ } S Q P T P S W P S B E P X O A 9 = S I J N G K > b U Q 7 P K ` O _ ~!:!~!~ ~ W M V Z N U M Q O U K P V Z ^ U P [ N P S @ D T O T F L I O I O J J S Y [ L R C U V A < N G M D T U K R o!~%~(M& "' ~ ] P S R S J Z V Q N X ^ J G Z F W Y U Q V Z J P S O W S f S C ~"+( . +F$ !  ` K Q O Q L O S M N T I V R Q U Q K F M N U n ] D I I H O J P O R ` F O F K H M R U H H K [ I X O T Y! &~8KH <~)z!x e V J H G P J R W U H L B \ T 6 R P O A P O M G K ? O T G W U!%'~> TfI -~"a m T W S M X N H H H U Q Q R G K G U N K [ M G I M M Q U M M C Q P O Z Y F H T X L N S I R Z J R C I i!~-~S s [K2~#  z > P E [ K U R P S Q Y X Y R N I I K O J Q S L S F G Z V Y e!}, P0w bl6~#~ ~ H K V G M _ E V V L M R Y K R [ Q A ^ S C L U Q d ^ S D J \ \ N S D T I C G G S O L T I X S K X X Y!~,vO m~W^1+"~ y E T L K b W O K N L P C ^ ` O G W C J M Q [ b Z N J U K S O!8(~BL]lO~0o"~ ~ U W O Y K I S W O M G L T Z W O H 7 E E H f r ~!0!  ~ [ U N O ] K M B U T P D K T O V M < a I L Q c! %-3 >~6~' !  g [ B O N Q N W F T X J T N J W I H H M < U C I W X O E E ^ O ~"~+ 3A/F%Q!  U O U U O e M M L N > V _ : E C L X F Z c O e!/$~)~)#$ !  ` L E ? S > L R M S U \ Q T P Z Q E G J Q K b!>#~%~$3!i y T N K M S T N P L V R T R P S T T O ] R V R O V T N M M O H I P ~!~# "V!  ^ Q W N P [ U K M V V \ X F K S J N X X N I Z ~$[4MJ F~0 #  ~ J T R F E N I > N P C C I I Z W U Y Y J Q O N ~ ~ ~ c Q ] F P C I Q ] N K L I W W T U S U Y O U J J > S C D L C H X C G R Y v l c V O A Y W < \ T U G [ S L K J \ E H T L G S R! ("FYr(k~>I%~ ~ \ N Y c Z L M Z O Q F T N R Z L O A A F A T Q J I T T F I I N S S J S G P A J V T P H T \ Q Y V U T O f S R R P K [ = L [ S V ` M C F K S P X P M _ F P D I Q L = C J E L U I [! ' AneJ_C9~%  ~ M \ J Y H I R Y > O C ; V B O X L K M U O Y Q H F G P E b U J E E T O I L O Q P R M X ` W H N J L ? A J U C O Y I N Q _ J I P X V Q I Y J F : X L H W T N O I G T C U ` B O J N ~"~, 9[8 )~"  ~ L R P S K T K L S P U M I U L ] M M H M M U J K W S O D D E U M N S F G P L G V K V B [ W X D S E I J O X T M A N E M I I W J T Q T O Q \ ^ H A T S U S N E P J [ I K R R M K B [ ~"+$E$ !~ ~ \ K H T R N W K = P M W R P J T Z V I V M B G Q I V ] R J O Y M E O Q C @ J L T P ] L H L E Z R T T W H U H V J W P ^ H E C G _ J S Z K = B \ P V M I E @ F F M J \ Q C G M M Q Q L R k ~ ~ t V Z M S N W [ N @ G T L R H I O Y P T U I Q Q N W Y 8 I M V C J F g J Z P O D O T K G J S Q A O M E c U G G W M X Q I [ Y H B V U V L H L Q L V L I U @ V D X V Y F W N P H S B F K [ Y V \ Q R C D I L O H G U B O G X ^ D X Y [ J Y b D ] ^ V N ] O Q T E A Y Q _ B T U F K E T T M X K T @ P N N Y T F T O S ? A S Y L B a M V Q S C B S Z S I K K Z R I H N I D S O ; Q O V S L U N C T H \ ^ S N M ? P G N M I B M R ` U T L C N U R N V I < R U E Y N Z V I ] N K Q U S P P J J V V R H H X O [ E U N P H I L M R T 3 ? X O [ Y R W K R O V K T \ G L S N T I V F K B M R R F D B M M C L I P J Y ? S T E N B G C E T N D V ` S @ P ^ S H H I F X K N C I S L O Q N N M @ R M L S S S X Q Q M O M Q W J N P J Q R C R V O X H R L Z K N Z X c M G @ _ T \ K I K ` D U P V O [ D V K O \ N C ` B N Q G F H K N W Q b R ] R O L N U L N ] ; K ^ S J T T G Q I P P < R X G L Q U V L K P N R U Y T H G P O R Q S Y P E G B d J H Z I U A V Z Y L F E H M Z I M C W M N P X S X P Q A Z Q C ` ^ a W H L A E T X F Q M G S R [ I \ @ V U ] P X E O O K Q E P P S U = Q ^ L A Q M J L \ Z Q J S ^ K U H Q O X K F _ U Q J V L I J X G X R I I H T Q D I L L D Y O E S J ] M I P W E J V Z X U O H V T U P O M L L P O T W Y O K Y Q K W H O < U Q S Q O < D K L G L G H _ L F L Z P J [ Y L D S E H H D I P O M e I N P N B L X Q J M [ J P P M D R X M O V R K T X T A Q R A L U P E Q [ J \ U M U G S K L R O [ Y < N J M O c Q O K L T H _ P : O P ^ X Y B L \ K V W G R S O \ J X L L N L N G ` U M W Q M L N X V L ] K M S N G H O L V U L T V R O Y R G M ^ J S H U K H O O S V D S P C P Q W L U T O L \ T O C R Q Q V K M M P [ U O J N U P W K T P N T W F I O G L N H K H K R W O N Y F [ G = = R B N O M X C O B J M Q R K T N G O I Q G S [ G @ T S N R H U K V J H ] M Y V S Q S 8 L C F Z N L Q N A ^ ^ R = S Q O L N T F X L V A N W 9 ` Y ] P O Z U L ? U I F [ L E V X T K \ O V O M M I Q I E N K M V @ E S U B U O R I P Q [ Z ^ T C E Y U H E H Q L R U P F S P O M e U R U X I N U X M H G O N V Q R U = H [ V K J Q I O P F A O ^ U G F S R O \ B V O K T J K E L I Z Y A J J R F N W M U S N N S M Q E T ? N L E K M L M N S K [ Q G R \ K _ V H I W Y N R P S ] M \ M a ] E ] S I b O M V K G G O U M \ V L O H L E M S K V I J O M Z U J C T T C Z P ] U K T T Q S J N N A P W O O W T J Z K R F X R K [ O N O > M F R G J R K N O T V U S K Q I P J Y I J J R ? O O H ^ G N Z [ I E _ N K H K L N W R X @ R T G V V S Q P Q E U U S R F O [ N Q [ Q H S C V P I S P Q U K M U I D V R T J O H D N 6 S M Q V Q K V X T S D P D G L J R N U K O \ H ? J U H N W P U H ] Q B C Q X M E X M C R C Q Z E E R L R F V Q M J R Q D K M R Z O ? A @ J L _ J Z \ F L S < S @ N O B @ _ C ^ C J V P \ A O K Q M D J S O V X N R M _ J V J K Y D H U Y P R L Y X X P Y Z U R D B F L N D T D C G 6 Y I E Q J M Z Q W X J @ L P G F I I ^ X @ R G [ W S L L [ N G H V X O O L D K T T E L J D X O M O F 6 F Q Q V P O = K Q X F C [ S D I W W J W Q d H L F T X B V W ` V N S N K K B E [ M N I G C S T K ? P @ _ F Y N ^ = W X N F G < W E V M W S A T Y N D R B Z M S N L F O B [ H E V < \ I N S J U K G D R \ Q K T [ K S E H T S X Y Q I Q Q O N 8 Z R J W O Z M O Z F L Q G I L N F A W T L S X X G _ C U K I J P Y R W E Q J L W F F T W R T K O ] C F E O R d V K Z T P J L S S Z N ? [ M S H Q P T G N [ W N J G P P W D P M W [ N Y V [ F R F J : L I E J F H P N M I Y Y U W ? O N V O V K ^ S Q H ? U T N P R N ` U F b E P N U F J A W S O H B D M V P O V F J P L Q E K P O F L O U Q L L G K O P Z Z M J 2 P [ Q J R S G J V I F K H L S L I Q J W T K U D I : P U L P M ? R S V L R E ` P Q X Q A Y Z G J G X S I F S L O J V G T O E M Z N K I C ? C Q T K C R P Y N F S P @ ? K J J H S H V P X K T K X K O Y S U H H P V F U B B D J Z F X D \ O C O K Q W R J L Z U I J < M M R Q P Q P S B D > I M : P H Q C S J T i ~ } R ^ T ^ M J B S K U C M W L D N P S S Z C G G Y S D K S B > V G O ] K X H E L N G C ^ I V G W U Q C I U K L N I I O B K I O I T G R Y _ c H S A K Q X G Z \ M O V V C X P S N J R Z U U ~!~# "~!  d c Q P Q N K Q G P V N R O H O J T O I F K P H X C K Q > \ M Y E P R Z H H ] O P P Q D Z I P ] Q S H T L M G \ H R E E M Z K V Y Z P G Q K A H Z W Q M M ] O C W M O R L K M T L P g!~& +~)q$ !  X ? W F P Z ^ C Z P V L M L K P U W U M Z V J O Q P V Y V O C G W Z [ @ S O K E O P D I M Q S P ^ Q R N Q K B E \ A R V S G R M M N ? S M M I G T 8 Z F I Q R O O K W C O Z K V [ ~"~*~4 0~&~!: b V W Q N K S C W G Q U N ] a F M D M T V G M Y V H H K J R U ] E T F R Z _ ^ S ] M L N K U G V ] V L S A S [ Y J V I [ S V W T P Q = H g I V V W Y F Z L V P K M D Z L K [ O W N ~" (i0--A% !? \ M T R P O @ O K J O G S V V R X K D M N L N W W K ? I M M A P I E ; ? _! !H!  ~ a E Q K Z K L O [ ` B S I E S M N O G M Z H M E W K P W I H L U U N P P S L U K S G K B L N ? M f! # %[$~"  ~ O J I L O H W O L I S R V B [ W Z Q T P O V V L Z Y X M W U O J V V X n!o%')~(X#  ~ W Q L [ U C A N F M C K I M G V X K Q W F ^ P F C M ; P A M N M B ^ L N V d P N S O K B J K Y S f ~! !  ~ ^ J U > B X V R C @ Y N N [ M I P > Z I I T U P X X X F B P J M D b D H ~$~4 G+A , "H i M Z U O J U H H Z U 1 J N B M G M N P P L N ` U Y D P O I S > W L E V L O F U U Q I O I N J L O M X k Z O S C Z K R N R F W Q M Z N D O P V c O U Q N N P R X I ? L R X K P S ^! (fCTfy[/6 $  ~ K N F D = W U N K I S N L _ C C 9 M U L J U T O L [ H J Z V F N X Q Q X \ R U R U L O V \ E X R M L V Y U I E W Q D X S Y F L T X C ^ L V R W U C ? S W U K F K M I P _ J K S Q! &~<~VJM~1~#  t K K U O V ? ] M V T W F L ; J I G I O U V N R W Z N Y X O J L G J H K X 3 Q W [ T W L d Q [ X R W O Q ] C P R R W I Z I F V T S N R Z P U O O e _ K C B M Q V R ] a O D H ] T Z ~"`)|2~0 & !@ c L U Z Y K Y P P I T G J Q X K W ; Z b Q H Q k ~ g f @ T I Q D O Q M K S H N U W V Q O R E Q P _ P d R I S S M T Q W M V O R K I D T O [ P K S H V B G K F D N N P G Z R H L b R [ ~!~# "~!3 ~ N E Z T S H R T S T T H J Q J O P Q U L Q a ~!~"~" !  m T M S V J N > X S D Q P I E G L @ S 9 Z Y U M P E D N K [ Q J K H P [ U E W Q E S H H O M R ] U K Q N C J [ Q J H a [ S : L R c r { V ^ H L T M W ^ T d G U I P K O J U U V Z Y Q ~">'h, (d"~ ~ \ P G Q c B G I V O O ] N S V R U \ ^ R M J G L S P E T \ G P F A I X I Q D U L S Y 4 E Q H R [ S C a R Z O \ Q I F R P U \ C O V F Q M G O O G S L T Y O T V > C X T C L K T Y a ~$ .~9 1g%~!  Y F M U \ K T [ [ Z W W L F C J F ` M M K F J L Y D P 8 T R S V P R N U > @ J P L M P W ^ F ` M I M K S J R T L U Y K L U C M [ W J F U Q R J M N T I N R D R O K N U S U K C M O ~#~-~6~0~%p!  Z R Y P L Q E O ; B W K I M Z D G T D U D T R ^ J c Y W S O L J I G R N U L @ Q B E P ; I E T Y I O Y F H G Q Y N S I N O O E F ] N Z V K P N H Z M \ F N R J I O M N K = W L M M y" %~)*&d"g ~ Y I N H Q N > G N L @ R M a Z ^ W R R B W B Q Q L P O c F J N G M [ X W Q V R T X U F T b O T ^ Q U ` M X G S Q P Z > L P K > Y A E I X F R P R W ] O J A K E @ P M T R O K U N > B ~!R!~!V ~ J L N X ] Q ] W J Z ; L L Z C K R O L H S T Z Y O _ U O E Q Y G V T I D R > P O E I B T W ^ H R L T Y D M [ H \ J T T I B F U S N L Z O Z [ A J F Q M Q I M _ M S R S Q L P K H X K X b o _ o L U N O I F T W S M W S L J Q ] V E B K U C Q E U X A P T W ? D G P U O M K [ R S I M L N [ R \ N R R ; K L P T V X S ^ R Q W Q E O T T ] \ L F G T E O U Q T V D V J S I R T L Q Q J H V J I C P C V F S > P M M f G F V Z P R H D P Q B U H A X T H I E W E L O S V X S P X M S V M J ; R D P F O Q S K Y Q E L ^ c E G I T Q H X I G S Q H J J W G Q D ^ B E J U L Z J E K O M A N Z E V K S Z F W K G W T R M R R E D M K L [ _ ^ V W J J K L A A Z \ N U G S Q R I G L G O B M O N F X E Y G R P K Q L Y M H S G a F F U T C S O M W U N N G Q P R H P K I Q g C B G V X Y S K L P K J c O L P W F G c N M I R L X N G O Y Q I U [ Y N L M M L I I Q M V Q I K K Z P U I P a M L G S > J S I O S G X N Z J D S P U B J a P K N F H F P Y Q Q E S Q I W P X Z J \ S F k V T B M R G ] Z c S O L K ; T V ? J L B D R V I L Q M T Q N I R J X H V L c J N Q Q O T Q I T I H B L L Y C J X N Q Q P R M Y J S Q Q @ W W G W O O K F ^ M T K I S J Q T S Y P R S T F O D R O A A = U M K L P T D k D D O O N Q V L P L c P N Q Q J J T : P B H K Y _ W N R L V O J E H M L E I Q N O ] L K d P Y H S E B Q ^ L S U U N V T J M U U F C W S O I O D B R \ U S Y W M N R K U P E M P Z h G W \ R D U F U G ? K I ` G T W K J [ O P J N Y 7 Y ? > V I O P L [ N W Z J P Z Q W P V J R S F H K Q I > S T [ H 6 W S M \ S S R V H [ N Q R Q M R T ? ` Q O P N M G P J I Y O I S X U e R Z L Q F W C M ; V T T P R ? S P W D T M J J D ] G H K C T L P K S M V _ H I Z Z R 7 V E H @ O O G J S [ P < @ F V N P N @ K \ J N _ O P C O P F X K O V C G J X I P P G P G J T d P N F Q N Q L X ? M F K \ E O V T I C L G J C O L _ K R E N Q U T J V C E S I Q Z N Q I M T H Q \ ] R V F V T I T K V I T R E O Q T S O Q O E I J N M L E M J O L P K \ J O J G N V Z ? W 6 H L N D ^ < C J O K E M P ^ I _ S U E O S V C E ] O O T S F M S @ [ V O H P c X M J P @ U O T I K K S _ Y Q A U ] E J G K Q R Z O E L F < T O H K U I N X E N Y Q L R F J O R W U V M F D P G L R M I X S M K O [ O J O W L K L R V R F H J V S I O S H _ O X O V J Q U _ H M R ; P [ K O G Q J G D L T R d \ C K Q O L O N D P E Y O K A [ Q ^ ^ P H P C B T H Z N I N A O P J L H H X R [ V J Q E U K M T ` O P E T T O T O P V D N N G ? T K ; R L K N Y L G C G ] K Z O O W T U R Q L S L J S O ^ M H M N I X O Z F H V O H O M N R V R P F H H M R N V Z Y \ B B T X F F P Y S b I K U K J I G N V L G U N N I L M P Y R Q K O < J U W J N K F V F B P Q ? S M T I H I J I Q H O Q U W I A Q V V > Y C N M O =