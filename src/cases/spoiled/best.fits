SIMPLE  =                    T                                                  BITPIX  =                   16                                                  NAXIS   =                    2                                                  NAXIS1  =                   60                                                  NAXIS2  =                   44                                                  EXPTIME =                   60                                                  DATE-OBS= '2027-01-06T21:00:00'                                                 END                                                                                                                                                                                                                                                                                                                                                                                                                                                                                                                                                                                                                                                                                                                                                                                                                                                                                                                                                                                                                                                                                                                                                                                                                                                                                                                                                                                                                                                                                                                                                                                                                                                                                                                                                                                                                                                                                                                                                                                                                                                                                                                                                                                                                                                                                                                                                                                                              O U I V F D F J H a O C H J Y O O E @ I O S O K M E [ E N Y Y P S V C D L Q I L J U J S I T _ O L [ K \ N L M L D M M V P ] P O K K P Y R O K S X U N C X Z J T V @ G N P R V Y J L I Z G P N L R Z O I P O O U P H W I S N E P F U I O N ] [ O L Q V V H T W X S E V R R G G H K O R V O T S F R J P M = Q D S R I K M Q T P R S T N I L R R R A Q T I O E ` R Y N V I J R Y O ] M I S R K P F G U O C I S O Y G M A C C U Z R J R Q F @ L S Y J W T M O V L N M K D J > J P P Q R L Q Z V P L C K T M X S F Y R V O K N H L O H N W M V J P E M R J e G D Q T Q X N I N O R > O O P S Y H ] T Q P Q O H V P L S M Q T M O J O K N K O W Q P Q K V N J G J I S E T H N G F R L S T N M O M G M M H I N Q O W H Q R Q N S V L [ N Y R S X J H N B T H S B V F I G J R \ Q H I L O N Y P Q H @ Z Y S U F P D N Y Q M O N O V J J Y ` O S Y Q D G O E N I S a _ G H F G Q K R B B U Q L G J O W R < Y H @ G O N F Q W M S T T S Y Q N G L K H = G [ O X U K T O H X S I T G N Q V G G J H X E I N ; M L P N W [ P K \ H V O U X V \ S O V J X O L M J D K \ O K E L J R O N P R H Y Y I a i b I [ [ D U L T J < U O L S S S Z P E T J M Q I P @ L J S M S O Z M K I N E G T M K R [ S U D P O N S O U T I V i ~!A!p!  ~ ` Y J S G Q P Q D L E K H T W K B M Q [ [ O O T _ m y R d V P P Q Q G N O U C J N N V M ^ B V L E L O N c ^ ~"@% &q% "  ~ ^ U N O P K S J M O T J V E U P P N O R P \ ~! !~!U ~ m L C ] R K S S H O B W P P G K X U D I P P P M W {!~& -~1~-k& !~ n V M F N M Q M S O B ] E P P Y G I S O W ~!~$L&o%&"t!  c V Y P W S [ T O ? W O S N Q X S N T J \ Q C X ~"<) 5~= 5~)e"W ~ Z R X M L L I Q S C L W F N Q N G J L d! $ *s/W,~& "  ~ c E K J ` I K Q I T O J S P B U K J N _ K Z Z ~" ( 3~9M3R( "( ~ P S L A X T U R E L I N G I J S Q P S k!>%x.~5~2~(~"~ ~ U ? R O I ] S H L I J U T \ O P Z D T \ K \ E }!&$ )~,~)n$ !- l C J M N W J S P M Q L O Y J U W M P U [!;$s, 1@.t'?"  ~ T H Q E ; L @ O Q N I Q S P J N J G P N D M J d ~!X"~#~# !V v R P Z U O D O M V H K N T Z U U P V ` S _ ~"?%C'~&~#O!  b M F N V Q e L V F D H J D K W P S \ Q W X L V N b ~ ~!  ~ ~ _ P Q W R O L G R V W E F J T S ` G R Y J J ] ~!t" " !  m [ > U S K Q I T K I ? K [ > V W M Q B ] S J M Q _ M W h e _ a A Q F L P K T P P C K B I R U Q _ K U R P Y W c z ~ ~ Z Z O O W X M S G L W T Q J Q M S J U D H V Q M F P J P L F W N I J B V F U K S Q K U U C T H [ G W P F T ` Q O M [ L S N J V H U N Q Q T _ R U N X P I [ L W Q ] P 7 H I C P ^ S J E D H K L V I W N = Q L Q J W h R V U F S R O Y ] Q L T I S S L R L K ^ P J S X M O J O U I R Q P C a U R J P Y a T V H C Y V R P P N V > O X L W R K R T V Q T Q P O S S Q B Q W L Q M C Z Q S N N S N N T J S R L F ? S ` M L U V N F Y M R @ V K H E I U K W \ K J K G P D Z T Q J G I \ I T J G F V U G R J P W I P ` T ? P T O [ Q [ J E T R X ? P \ N K Q F J G M A B P P L S N T L P J H G H K I D F S G O G Q Q R Z V K I I U Q H U W O X S N F I ] y ~ ~ i c O S C R L e R M Q ? L L V F Q ] O H M J R M R M L N T Y N J U L I \ Z J F T Q O \ [ N Q M F _ O ] H C G Q W ~!~" " !  | a N Y K G Z W Z N O M D ? F S J N K _ P U J R Q N T K R T S S O [ I C Y C F K K @ N Q X E J T G K X L R f ~" %>(?' #~!, g X K I \ V K M W R \ Y T O O L F N N S P E I H E P V K ] S Q Q L K G N S M W P Q R N V A O O X H K M O ^! $A, 3 1:(e"~ ~ M I I S 9 G S Q R a W R T N \ Q Q L L Y C Y A W T P T D G M X I U G K P R I U Q Q G H G Y Z V H N P U g!0%~0"9:6~+ #4 ~ ` Q S I T S J @ Q M E P H T L T M U Q L U Q L K R G P U S Y I N E G S S T ^ F N X J M V P U S L K X V l! $1, 3 1 (w"~ ~ a ^ M K R Q L O B I @ R V B T V T N S V [ K M N Q G S J O G P T L \ H J K V T L Q S \ E S M P D G F I ^ ~" % ( '$#~!B { N N E R M Q Q Z Q S ^ Y E S F I R Q S V N K b R M L V L Q H U P \ H H W E ] F V Y J J U G L G Z L G ? G Y ~!t" " !  ~ U H E T ^ U K H R L J = ] F Q P L Q O M K X R [ E K F Q R R Q O Q O D O S E L M N L J O O I J N S J F N L T ^ } ~ | e O W X K ? K V M R T P Q O N G O L M K Q K U I V P P B > L B T R M P Y W E Y D G M Q P O [ E K I I L T P O V Q O L V M N M D M J R Y I R U O N P O ? B B C ^ B ? S F P T J Y X E M Q S L E Y N L P X G K N ^ Z I F T K E M P O Q L U J S I O K M I V O L O Q N T Q K Y I M M V U M S L B @ E _ ] E Q R N Q U O P F \ K R \ E O W U J K V V F X R L K G U T W O T G K P E H O M H S X H H N I S U P C K I I O P P O S S X N M M Q S G J O U T c N Q F K a Q J S K E T U > K G M I K I Y F P S L = U T M W J Q @ V O I _ K N L Y P T Q C S M P R D N M O E N A ? X Z R J R L Q R O L M J M J ] M O M ; H H S G L Z T W Q 8 P Z E Q V [ U R C [ M O M Q K J M @ L T F W V N N Z J T S ? I O S O S T K J X O ] J O F K < Y Z O Q I P S S E W P M Q K M Q G W H Q I V K M J O P P R M L P K N N L K O ] L L G I [ Q J G E N T O S H R R G ? ] L O K J W I M P T L I L \ V M Z Q B X N U L S J S N U L M V R N J B S W T R K I E U O P J H K Q P H N O I N S F K M V Y I L P O G K R S F X I W M L X Z ? ? @ Q G C P _ Y X O R Q S F S O M H ] W M X H L G L M I P L P L Q V L I K R U P P O K N H P Y G V I U K T Z ] T I U M U K Y U E T U X O N S L M T N J M P R D N X H @ P H @ T V Q K G Q I Z B U X R N Q S K S O J Q O D Q U O M N U R W S T N R K S T N T K E R O O F P U P _ T Z V O T @ V T M O O M L V O P V V I O K R S V L G T L N Q X L J F H G V I V M P I V J J N I [ Q L c O i K N M N V T P U G Q S O N Q J C Q N T N T P N U J I H @ J S M L J N Q N N J W U X F < ] U R K Q M T I K U W E B K V X ] K N H M U V L P S R N K K _ M I H E N D N