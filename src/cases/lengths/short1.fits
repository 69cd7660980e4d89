SIMPLE  =                    T                                                  BITPIX  =                   16                                                  NAXIS   =                    2                                                  NAXIS1  =                   60                                                  NAXIS2  =                   44                                                  EXPTIME =                   15                                                  DATE-OBS= '2027-01-06T21:04:10'                                                 END                                                                                                                                                                                                                                                                                                                                                                                                                                                                                                                                                                                                                                                                                                                                                                                                                                                                                                                                                                                                                                                                                                                                                                                                                                                                                                                                                                                                                                                                                                                                                                                                                                                                                                                                                                                                                                                                                                                                                                                                                                                                                                                                                                                                                                                                                                                                                                                                              H ] L A M D Z S M T Y S \ P J A a T N < T D [ F G H N O W N R S X = K U T W M J V S G N J K M M K T K H S W G < Z Q D \ Q @ F O I D V S T O [ Q J G S B I R N U B Y \ J C E C S M P Q N S L P ^ S W S Q K H R I K A V S C M P E R U D A S [ @ = C T O U [ D P V N Q J ^ Z R X U J [ Y Y K E W F P N G U F U M X N I K F T S > R Q A P W @ V ? W U I K C I S O N C K M I O > T M b A J V V S R T S P R L X M M E Q I P G = W P M L T K M ` L ] ] L I a J L I P U O W R M N F T K I W R N ? > E H E S X I W L P Q T K T B X V ] M [ M L H T R Y G @ P J I Z U U S P P M M Q J G V N M J C X A ] T [ Q J V F W L X A Q P N E V M X Y W F O I K K J J J M \ K P N X C R \ f H O f Z R b H J < J L S F G F F Z J Q N X P ; M Z J E R W \ P R G O K K a S N T N L O Q X X U U M G H J O M M \ L C Q K E C I K E S @ Y V I S T Y K P A U Z B E I J X F I U J E Z V [ S K T K ? X C R Y Y b 9 T X Z L L G M Z B I U Q Q I D V R B W N C Y U N T P O a P T A H T G H U L Z ` E B U V A H O D Q M ` H ; ] E Q A S ^ L S I D C G M Q L S O < R G V E W D L U V N N Y K K T \ K U N L \ X Q L A Z V c Y \ @ Y Q E I A < C V R S Y D T J H W K ] : Y F Q U N R J I a c R P I X T O V Y M X T K N T K M S d I N R N K R I c ~ ~ ~ f S ^ X \ C d R Q R P W ? P d S P C [ V P ` K G N S c [ Y ^ T P I P T J U M O E A G U P I K J E S C L M S M h p ~!r" !g ~ s [ K J Q S J J < O S Q @ K V = J Q G G F M M h ~ ~ ~ r \ L I L M O Q Z G ? L M Q T R W N H 8 O O O R N J W ~!~#~$~#~!~ ~ M i O [ M I Q P R K Q J < H J M U : L H L f ~!W!~!~!  n \ ? U N H N C V G I K K Y Q P V R F I I S V V Q c! "S%~'W%~"~ ~ ` K O U Q K M F D J T I N W V P S \ K W S ~!6# $F#~!~ ~ c Q _ Q N Y K T _ M H I ] G K O Z L W X Q F D O X ~"2% &~% "[ ~ ] C O J S O J ? P J I a G L E X N K Z K R ~!~$ %~$o"k ~ r O O S H J W G = R \ L G G T X L T N ] a K U D [ z!P"~#~"~!I ~ V S I S W O I V R G U V T V U T N U B K b ~!y# $~$ "  ~ a F G J P b V L O L S Y D M S J R D S E B H V L T ` {! !1!  ~ _ ^ S L N ] P O V G N I K O U B I B M R G U f! !~"#!~!  | ] R \ D L V M R E ^ K \ O D P Z I V H R M F S N L R Z i q s Z T : S Y a E F A I M I A ^ D S L I \ P M Q S N r ~ ~ ~ ~ Z S Q T U Q S \ A R S F Q H P R S L P K W R V M Z ` P [ T P P U G N U C ` Q X R U P M J \ N R E P \ P H M ] Z H Y \ R ^ L Y C S G Q H K K ] S \ D M ] Y g K M P M K Q F S ] F I K L L R N Q S S T Q M P ] E ` [ D H M H J P Z \ > H A E ` ^ U N N I Q M = U Q O W [ Y ] d I > F N U D M P S F V L O Z N R Q S S F c U Q ] F H O U G ^ d D H F J > Q b U V Y E P L H U A G D K K ] P O K S N M D J T T W S M G R O U L X Y U U N \ N R E U P U K O d F H S O T M I T K P M H F > T Q L F P \ T X O W T M H T O O O ^ Y 8 Q H R T Q G S F V Y X F F K T X Y T ` M S X = U [ W G O F G ^ X T O Q K U T U J U T L N G G G A G G g < R S W S V V > M b a U W J ] M J P K G V R S K L M Z U G P G N O D S _ [ T H Q ^ R X [ D ] C K L V P J N _ S I X K M P Y M ^ T N X C b [ \ s ^ U \ P L O N J K N C V C F S Z L O P I K B N R R O H I Q K H S H M A S T J S S J U S R c K S E B Q X > H P S c c ~ ~ ~ ~ b T J Q W _ M Q I R F R S L J K S M R S Y F C Z F S O S Z T J M N P I S Q H E H O R Q M T Z S K Q O W Q N Y Y ~!~"A" !* ~ T N \ V G H O Z J S U B G H I B J \ Z D M X D Q J ? K N H J S Q ? Q S \ P M H P P D W F N [ N J B X O < X ~!K#2% $~"^ ~ c V A J Z D G C G W U S Q N M J P K W W G R C T P A T S C H G H Q N \ T Q X < c H K B M U T R M D _ T ^ Q ~!~$ &b%~# !  i M P T R L F @ ` I O G K ^ F \ X L L R N E M M M O K I X I D V \ E P M W H @ O W Y W A V J N J K I D O P ~!O# % $c"A!  k N L R U M H [ J L M H ] S ^ H X V H Q U E L O P M T S O C S \ H N E U @ U M L P S K J C J X H I I N R P _ ~!~""!~!R ~ _ M X S S O S O X L \ L H A J D A Z N O R H T L W S E T N B < M G N C Z I R Y K Q F X I O A R T Q T ] N M S e ~ ~ ~ ~ \ = U C Q G [ N S N S Q J S X H P O Q V W P V K O U O > ` Q P K L c T O C R a S C V V N F = M N F I G ^ V C O P Q p k N M Z V ] V K O [ J L O I S ? S O K Q Z U U ] M b N F Q Y P D M E V Q W D H P Z G Z N U P W R M Q Y T M S L M J L M D W K Y X T ] [ G O O W X C N O R B O R J Y Q M M U O P N J H Q [ R ` J [ V D W P O R S S I D E Q M R U ^ R K V K G Y R V A [ P T Y I Q K [ C O W F K : J ? e R L U I H N J N M P U P X F O V C @ N M I N R O ; T J R M J G ? Z P P M Z I J P ^ T P M F X M X M S > G N M S R S T = V L F G J G H B L I O @ I R Y L N F U a F Y X O K > U a G J S Q L C P Q J N 9 S K N F L G K M L Z G M Z [ S L U H T Z X < M T K J X M S N J O V H ^ I M Q ] P O E K ^ U K D M M U P T L Z U V S P c H Y ] O F ^ E N M P ` a T ] G I Q C M I Z U _ X K R m T Q K R R T J P R h Q V P M N M Q N G E O X C K H \ ` K S H M U E K O Q X A I ^ Z R R M V R T T J S V K W H M \ F G L M L B H H Q W P K Q O c @ \ P C C I N R I W N N U M Q A F J O V I S Z C P Z R R X O c Y M P R D T ] P C V J N c R E Q S \ R [ I G M Q D S U M L G G D W I ] M J I N X B O K X N @ P I P ] K S R G W J T M S Z K N L P ] N O J X U I N L G S M O G J Z V ` C K Q N Q P [ R X Z G [ = M R L R E A T V Q S 7 T I I [ P C D > F O 7 G K P K F V \ V D B N P E \ U M X T R J O M V a L N M [ K P G L Y S ^ U R H W J V R Z H R D V 7 Y U ] \ T M ` [ V O D I J M I W L Q G S G H R R ] > [ B M = W @ I J T ] P M Z V @ T J C [ H Z C K N S P N T K B Z G M O ? V O S : G H U R Q X P J C P N E C G T N Q H H X \ Y K D H C G I L Q P J N J R P ] U H O G ] W E N O Y R I Q D O O H P \ L U L P T D A ; Y C M W H Q P < M N I A V N T K M F J U H D O P N Z L ^ X Y L Q A N