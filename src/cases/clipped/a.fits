SIMPLE  =                    T                                                  BITPIX  =                   16                                                  NAXIS   =                    2                                                  NAXIS1  =                   60                                                  NAXIS2  =                   44                                                  EXPTIME =                   60                                                  DATE-OBS= '2027-01-06T21:00:00'                                                 END                                                                                                                                                                                                                                                                                                                                                                                                                                                                                                                                                                                                                                                                                                                                                                                                                                                                                                                                                                                                                                                                                                                                                                                                                                                                                                                                                                                                                                                                                                                                                                                                                                                                                                                                                                                                                                                                                                                                                                                                                                                                                                                                                                                                                                                                                                                                                                                                              @ S W X P L h a P I R ; = S _ R @ S R P 7 V F Q O c I D 9 S U T R V N ^ S U R U K d H Q S S D W L N U L @ 7 P L A R L M _ B G c J F Y C F I J L W P N K ? M W U N [ N P M V @ Q B \ W T L M H B R < C c ` N L X 9 \ L S R L a M N O ^ R V W U ? T W Z O T D S ; X F W L F K R I R N L F [ a W U V O \ < I S L V = ^ 8 9 X L ` K M I R W ? R O Q J [ Q T B M A ^ O 5 D Q U U Z H B K E S J U Y P U \ G G I Q < L B M M > N K M n Y T X K G B K T \ [ E c R D F J E X d I I I F Y Q D K ? I : K B S S F Q N E _ ` ` O N G J S M F Q a : ? D K S F _ O Z B G P > _ O L T . D M G L L A T E ? Y G D 9 M U C Q N A G B R N D ^ L a J V U _ S ? Q R K B G = W T W R N M c ? D L Q c L @ L U ` > M [ W M Z L V ^ O R T W S Q C b K ^ E D W T M K C X M N Q R _ L < M W O [ L P N e ; Q W W L E J T S T > g J H G S d R E _ C N _ Q O K ; * V O P J T S G G K O L L H P ? b Q [ P U E M F K O W V Q U P D K h F R N R a K [ K X E T b I L T Q O P R M T O h V U X E Y A X H G H P H L ] ] C O A P O N I ^ O I W U ` E V K V N L O N C S J Z J [ I < C ] M [ : = L Z N D c [ H ^ N J L V a M g u f s \ N ` ] M P @ H ] M K J S P L P b O F ^ W B @ l I R Q ; J I P @ F E V L X K U [ R P V J 3 G C N N L W T H Q O { ~!!!r!2 ~ Y T a K I L c I E F : [ ? N L N G P P a I L I U j u x R Z P H Q _ \ R O E Z V R E K c E P F O P F > < \ N O ~"E% &2% "  ~ P L Q e P = M J V G I K ] S V V T Q N N R O ~!9!~!n ~ f H J M L F Q [ D P T N H A V J W E H M N M P C V z!~& -~2 -1%~!~ y E F _ J W U \ Z X E F W F > V S D V U R ~!~$6&A%-"|!  e I P Q Q T O K T N = S H a Y m N X B E ] Q J T ~"*(~5~='5=)3"? ~ S d S O H V P Z \ T 7 C C Y R O D B J c! $ *~/~-0&~"  ~ [ e X U G N X U P K J R O V a \ M l J a G = L ~" (A2~992~(3"  ~ E U Z U N C Q Z J L F ; O H T V G W M v!V%~.~6 2~(~"~ ~ k W U L J ^ M X V M [ C O J N G X a O Q J Z c c!5$4)~- )~$B!$ s A R M V X E S P Z F G T L P Q T R = V s! $~+i1i/ 'N"0 ~ ` S E X O T F _ Z P X W R V R Z T F C [ f X K ^ ~!V"~#~"~!` ~ X k M Q 6 \ H ? I ] G F S O ; Z L T [ D U ~" %e( &R# !! k V S G C G D S R R Y J ] B G S Z P K ] H T F R L e n ~!  ~ x R U O X J L T = @ Z d S K W N ; @ X M P N L b! !~" !~!  } e G Q M H F U b J F S A K D E C G R M \ B E Y d Q G G U Y [ U Q B O i @ \ M F L O G E > J T M M P U I Q A M W u ~ ~ l Z I R M ^ c ^ ; W \ Z V D L V Y N T M R 7 c R ] O V V Q M L O Y Y a C I @ C Q Q [ S M G R I T ? U U K X T J U G I S \ T Q b R L B X N Z N M [ L [ K N K @ M G P M Q U N D R @ I Y > T ; L U S S H U F D < X c O a P W P _ O d X @ U H A S G ? I 5 T R T d M Q S U e F M O J V J P \ \ ] _ V _ K J I Q S W [ J X b G O D ? N L S d Q O J R H > \ O E N A H F Y J N U S C H ] @ K L C G Q G [ Q N T O ] P K S M I Z M P M F O Q R L T Z G N N V T R F P A [ Z S G T K J \ T E H ] L Q H U S G X b _ Y Q A O Z D U X T M Q V \ > H R J S @ Q c f 9 S O D G J Z K S P V O W L A N O W Q [ F ] U V @ B [ N ] Y C C X _ [ L L P I ? J f K H M S K Z j ~ ~ c \ C S P Q O H a L [ Q a = E Q \ E Q K : ] J Q N U E Q W V F Y P 8 N H @ N S X Q @ W M F W H H K b R Z > _ i [ ~!n"#" !  ~ I W W A H C Y _ D A J ? F N K R P O V D T N T B N T J ? \ S N D V P G E I [ N e C D R K [ N R Z M V N K S ~" % '~' #~!< k L Z R W I N > \ X T g E T J W C J Q E 2 B L U J F Y Z U T N _ Z a U L G Q C R ? X Z @ Y K L U Z M Q K n! $-+~3 1 (~"~ ~ ] N I b R H D B K G ? j ? N R @ L J ? : I ? X \ O R : U N N V T B ` E U Y _ E I _ [ A J W \ H Z ^ V K p!n%n/~9 6~+ #X ~ W V Q Z I [ J J > I I V Q ] A U I R L Z S R V L ] = I @ H Q L G _ N V M G B I G S f R R D V S I \ U W c! $/+~2~0K(b"z ~ N [ V Q W J N I U _ N B O R G F K ^ P ] N R X c g m P W E Q R [ U U ; A I S A K E Z G W Q [ M > G F L F ~" % ( ',#~!X z S W N X Y L W I F F Z G X _ P K O O 9 S [ J I O S A _ G ? O ] P F P ] ` N ? A e J K B Z J J U \ 6 a W T \ ~!t" " !  ~ M \ K F O U L I N J ^ R N U R S ? l Q N U S ` a b Q R N @ T M H K L _ L I Q F O L Q P V N R W E A ^ W E D U Y ~ ~ ~ r \ B M c > T N I J R [ K ; B R ` Z Z Y F U @ Q D ^ D I A c V O M e H J J E D V L Y M Q J J J N N \ X D ` X e N Q V N C X I G Y F E V Q M H G N Y V [ W ^ L Q Z X @ I Z 8 I G O R N D E W E @ @ @ P A R c Q \ b F Q O T e S U Y N J Z N H J J Y N 8 Y X X Q F A S Z U _ P F ? I O I 7 W Y R [ M J Q Z F S P M T D V d O T L R V F N G J D O P e L Z E Q R [ F 7 X K U O ? M E M > W H P = V D [ D H = c T X K p ` V E T V O Z T 6 ^ f T A G O V _ J X R E h J S P J < C M X M ? [ G c 4 \ C T B V T Y J L M O [ R T V J W Y S B E J W D X S M N ; c ^ P S . L W T K \ O J W L T T = H @ A . O N R U Y A c I N J H F f U O ] ^ V C J P K L B L N J X V G \ a M J ? Z L K T N N B W Z W D U B C P i X Q > S A U M Z S K R R N @ G A D V C c A U T ` E X M F \ Q M Z N a d M T [ E R V V [ U N U T J M [ J M C D I W O V M [ M [ U W B G U X R J V T T [ G H ? X J L N Y L L Q N ` T D Z O R L O T S Q a Z I B T 3 U S J G M S A d C J [ G T G T _ N \ Q R _ G U J H F b 5 4 T P Y H B O U O L G [ S S C S R [ D [ C R I S W F Q P N R K R K D R [ N d ] Z M = ^ Y , F J E M A V R Q B N P U R e K C Z O @ G P G E O Z F / P f I R U G R J J ] O B X E K F R \ C V I ? Y 8 M Y I J V U K P Y ^ @ X J J B D @ Y B M P Q U S _ T P P ` U V E V _ M \ O I E T O V U H Q ^ I ; Y J R O I f K S [ W Y U b J 6 K H H R A ? e R C E E W f N O = E M b Q H V L S G N R O U V M U = W Y M E J Q 7 N [ [ P F > K R D F D U I ^ R O ` X L Y I J P H M F W N L U O G H W K W H P G H L F H K A U \ H L U = [ O ` L W J R R \ W B X Q _ G W L W X _ A J L P ^ P R J K ? U Q \