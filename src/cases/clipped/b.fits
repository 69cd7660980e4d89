SIMPLE  =                    T                                                  BITPIX  =                   16                                                  NAXIS   =                    2                                                  NAXIS1  =                   60                                                  NAXIS2  =                   44                                                  EXPTIME =                   60                                                  DATE-OBS= '2027-01-06T21:01:05'                                                 END                                                                                                                                                                                                                                                                                                                                                                                                                                                                                                                                                                                                                                                                                                                                                                                                                                                                                                                                                                                                                                                                                                                                                                                                                                                                                                                                                                                                                                                                                                                                                                                                                                                                                                                                                                                                                                                                                                                                                                                                                                                                                                                                                                                                                                                                                                                                                                                                              H S J A S K N W O P Z P E D E L G Q V J \ U N T G P O J g O L U R D [ < E @ S J T Q ] N V N T ? c W H : > c Y Q R Y 6 _ d Q H W P N D W W I ? T P A P X J 2 W J E L Q U \ D A ] S = p d E E L I X d V K M Q a J G P 9 L I N A a I K 8 O H R ` X \ = O T S Y M X G S E H J I Y [ R N S ; K ? Q Y G O i I R H H K I ] N N Y Y J J F B g T I M M R 6 ] I W F ` U V L ? D Q Q P X C P E N E E W O T F U Q X R C F P J V ] = Q a L I H Q S F J T c W N R ] T Z S J Y X Z J G I @ < Q @ Z Q R L ^ O H M N 5 M ` K Q O T k P B Z @ R R J L T T S M c S X Z 6 N G A Q K L E H 8 L T F J H B V N K F g H @ U V K D P U W > H V J U > L H W Y N M T G T B D Z A T \ Y J G H V I X R H X S C P N T ? R D B a D F O R M _ N T X T J H K a T ] W O R O e C B B J > S I a U S F C V O Y M > H C K M P T T a H : [ F R I S U J ^ V P H X W W \ K Y K T N A c P I G U C P L Y Q P E H C M K R P X R d S ^ Z M T L S K R K O O J W W > R P > S N B R ] T G \ L O M F F E V R M E N N e \ K b L M J L Y L O N A P B F W ? F X U D O M [ X R W L ^ J A F O E ` [ C ] O D P M X [ F P P N O J ] M I I J L i U b [ U S Y @ > Z O d E E P U T V Y Q L U U I X M E Q ? D T ] T R e H K L a < S I > \ Y N Q a N M Y O O [ _ C ] > W ~! !s!- ~ n T \ E T V W ] > a M D K P Q P ^ O N b X Y I K Y | q X M I E I Q S ` R U M P X D K C O @ B U N D U G L C ] ~"8% &O$~"! ~ d c K ^ N M T I S S d = P [ M U A S E G P O ~! !~!n!  ~ [ S T < P L k V L N Q D V = K Y ? R T a 6 U B M |!~& .=2N-O%~!~ j U \ I E 4 H M N Y Q P R c T _ d Z N J Q ~" $<& %v"~ ~ m W W R R U D E H I 9 X E L E < W V N W X T Q R ~"/) 6 = 5 ) "W ~ [ @ T Q P c Y L P ` L _ G V N E X R V g! $ *B/k-~&X"  ~ T D c I C H N O K L M N G X O P B G ^ L K U M ~"%( 3 9?3 ( "9 } Q W T L L Y A K \ G S P E H ; U 7 ; c q!~%q.~5]2e(~"k ~ V J Z b W W [ R M I U R Y N A S S X B b E 8 R a!-$e)~-*)~$ !S v P H 8 I T _ I c S ^ d U R O L H A M E R!&$j+~1v.a'8"  ~ W < R I ` Q L E S L L M ] Z M L D P ; W 5 ] N H ~!i# #~# !~ ~ T F [ M O M ^ i Z K W T 3 U P Y [ S Z _ T ~"H% '~&a#F!  a L W I H F P ] ? R J J ^ [ Q T P O P D R Q M H M _ a ~!  ~ ~ \ U = F P < R H L P ^ L Q T S T [ ^ W Z W ^ [ ~!~">" !  ~ U S F ^ T d < R G V M Y 7 ] C N S ? T ` K U ; R V D Y Q ^ V T @ G > W Q L O M O S f E O Q K [ D A E N Z a G [ o ~ { ] M @ ^ M R b N J N Z I G I D K K _ L g E C G > [ L Q = > M K F Y L O V 7 D O B I Q U [ [ H M U G L R T R K ? C D P J N U Z X V O K \ B D d G Q L P B ] L T D E I O T F X F Q X I F J E [ K N J U M M N E A Q S P L W L U J W [ A Q U V K ] \ > R R C J U h M Q U L I K W S Z J Y P K = G T G S H M K P = K G W M > J U U R F K = P D U [ @ S H T I V P @ W G Q X I M [ V M = Y K B U W H S O W N K V E J W F J ^ J a O V T P K Y D H D M \ ? K Q Q H ] 8 Q V L I Q J O B Z V X a H I I J ? R L P ] R ? F I W W B N C F E d E @ P M D e N N B : N ^ O G ` M R W P S F [ N L W X O D [ N I A F Y U ; O 6 U K R K e O I F Q @ L \ : < ` T U \ ] X ~ ~ x k ] 8 I H P H @ S P < I W O I E A Q Y D \ L S G W P M Q Q S H P W P Y Y Z L P A g Q P O < K D T W N I ; K E ] X ~!~" " !  ~ k T J F B A S E I X = N M M J Z M G e K T U ; @ A I I @ R L V c g L K O C X @ O N A L O F C A K J X J K X ~" % ( '5$ !P u ] Y ; a M L N N _ X X N N M U [ Y M I I F O J k L c O N H O C ? ] O U \ S X ` U V T N F T I N R F T _ j! $(,$3 0~(~"~ ~ [ Z V Y H X G S K _ S ? ` M T M D F M L Q O U V X L L Q P K V M V ] J e Z H H Y C I P V W ? c P I H D ^!R& /~9I6 +@#_ ~ c U O ] T U K N V Q N H J I B S O G C M Y I H X G b X T M A M Q G ` N D R P G I R T T K J E J U P W M a!2$?, 2~04(l"~ ~ S K H L a T M D [ \ F G R J L L W @ b E T V [ @ O V R ^ I ? K ` Z P M P O W O Z Z ] 9 P X V R R X W O d ~" % ( '[#~!L p K F S Q \ E W L W T Q O ; d G N P 8 K I P F 1 A < \ T T P L O 4 S H b Q F 9 X R R Q M \ D Y [ O Y ? C f Q ~!c" " !  ~ T Q ? R M H L M C A C R I O P D O U S ^ e T [ V ? S S Z Z [ Q C N Z W X g \ V R Q G B 9 P ^ J G Z O L i [ N ] z ~ x ^ \ G X ? G e L > I K Y L @ @ X N R W T 5 _ T L Y R J Q H Z M b S E ] M D G S O P K ? \ I C K Q Z X C O J [ N V J U S S Q F W V E V L N L P H H R O N F U G M A L E S > P N S 4 U I R J B M L S O S [ P T X M P D Q B C ` P Q K O I > H Q T Q Q S J W Q = \ a O ? I L O T N Z H O B Z I Y U Y I ? B ; G = \ @ D L W O X M O O R K O P O N B T N P J Y U I L X P A @ K O [ R i R Q O : G \ J ; R E C H f S Q ^ G I N [ D E C O M K H L L X Q D J W O \ K O I ] W Z ^ B E R L O J X ; O \ L J P > N K C K U Q Y D F A N @ Z h ? \ S Y L K S M I L Q C Z Y K J W V R T J ; F W N L V H Y V R P J S O R A B M I > M [ W @ F A X Q = F ] Q K S V E G L R < Q N T X J D N V K Y D S I = M A V N [ Q G N I L B > H C b ] Q N 7 C c V Q H N N L X I A E > R M W = J M T \ P L N R T S J W S P @ A I M ^ S V J B f K K Z @ X W C H X [ P K Q N S Q ^ I K Q @ h A E S E S K Q W E U = W L V Z N G S O D V c I K C E W e N T U [ I P T O X Z F F Q L > F V K W R X D S I L e F J U T X O O 9 V M l ? C T O R : R P C O Q R L E P V T ` H Q O G 9 L N a N G B R B S D Z D J Q M P H \ T I G E X [ c P E g F J ] Z L X T N P T W \ T ; ^ H L \ E a a F W @ ^ C X M ; O [ I N ; B a [ Q X > Q P = a M F G F I G R [ I M L G Y S U F T K > L X B N Z 9 M U F N O U Z J ^ I T R [ > S G ] U L N E S A G F d K G ] 8 a \ < A [ X h R Q Y O Y T = O H : L J Y L G X B N c V F M R \ C N Y J Q R U S N J J X A _ V N = _ D M D V M E K a ` F H B T M W M C Y X > H ] Q [ [ J [ V B Q F N I K d 8 \ A M R D ? O E V \ e P N I V P M J ? ] ` : N C ^ Z W I B ? I 3 [ ` N @ E / ? V