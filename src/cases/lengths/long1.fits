SIMPLE  =                    T                                                  BITPIX  =                   16                                                  NAXIS   =                    2                                                  NAXIS1  =                   60                                                  NAXIS2  =                   44                                                  EXPTIME =                  120                                                  DATE-OBS= '2027-01-06T21:00:00'                                                 END                                                                                                                                                                                                                                                                                                                                                                                                                                                                                                                                                                                                                                                                                                                                                                                                                                                                                                                                                                                                                                                                                                                                                                                                                                                                                                                                                                                                                                                                                                                                                                                                                                                                                                                                                                                                                                                                                                                                                                                                                                                                                                                                                                                                                                                                                                                                                                                                              B ] E G K S 9 o N > B c S 7 < E Z C M J T Z T M V P W I P _ J 7 Z ? Q f S U J 5 J R Z J F D g Q C < J P M = N Q X Z S T O E M N O P E Z V E N L A e S U I S ^ T J 5 N X R W a S B > K d J M \ [ O . U O V [ X L Q P O Q Z ^ M X K X G U P U ^ J E E L M B K G L F > Z ] U U W ; L \ f P I P D O = S R ^ R D B X K H P X R ^ S h ^ J O C Z M : R \ S O S N Z D > I Q V E U b Y Q U R J J F K L \ H Q N _ I V C H ] W ] G \ R _ K Q K : Q K J M Y < W \ M X K F C W A H L M ^ > U O B C Y U O O Q E M U ] K K U M J ^ F H M C _ P _ = @ B Q R N G B N I b X X Z b L V F Q R W < S F R c < d G U = 8 G W X > ; j F X N J g U = H R T W [ M M ? Z N T D 8 R N a S M < U O Z T U e X 9 L 3 E N [ m ; S V T G O K ? U P ? V O d P ] U I N < G i C X G B > U O [ K V p S > P E i D Y B \ Z C O \ L F O W L Q = ` D Q \ 1 A + e a Q 9 . Y U U ] c [ : L M E @ T F 2 U ; S I K 9 ^ O v ^ Y R M V Y L T C O ^ M D K W K a V H T L P W U h 9 V F U L F L ^ a f Y = E P ` R C M M L V R @ L R I S b ^ 5 C F 6 3 H A A C N G D F [ O ^ K ^ ] V T L M R F _ J _ > P X L D R R \ 8 W V K Z S _ ? \ j ~ ~ | ~ E F V M U J N T T P ] I Z Y W B B _ V \ 6 N N V ; e N R [ A ? a c Z Q ; ? q \ N ? F L E U O a b ] \ ^ X [ R ~! " "~" !  ~ ; G 7 V N H O c P @ J ` T V H S O ] T B K _ s y ~ ~ H X b @ H E P I Q O _ Q f X I H N F J b H L 5 U P O x! #~)~,~)~$0!1 b U D W K \ f ; _ V D d K ` S W \ D b i K ^! " # "[!q ~ \ W ` _ S f K < L S O F I H F X O B U Z [ V I M ~"~+~; C~; +##  ~ c \ M : Q G X t A E 7 X I [ N X T E T p ~#[(t,-*H% !~ ~ P N f [ O M O N R [ G Y Q J K 8 a V O : g \ Y! $S2 J3X>J~1~$!!  P b Q < ^ L D ^ M J V M U M c L S < 6 ~" ( 4y>~: ,&#D ~ R @ 9 R c Z ^ > ] E ; Q E S G = S F S M S U W ~#~0 FjR~F /~$  ~ B @ H ^ @ = I G c C T W 5 C R ? \ W X ~"b*~= K;D~1e$~!  V ] F ] D V G E F U ? J K I F E Y G b V W 7 ] ~" ( 3'9~3 '~"# ~ N P ` C b h N 3 T W O ] 5 V F U H X I ~" (~7 B =~-~#~!  V E G L P H P X L L > B R U F \ = M O T F J E d ~"t%r'4%^"~ ~ V U : [ \ Q P E W h K O J F R G O S B ; x! $ *C/H- &u"  ~ J W V + V P e L ] 5 X X H D a > 7 K = K ^ a _ L u ~! !e!& ~ Z K 2 C C [ 6 1 C O N R J 5 Z X M i Q ` q K ~!-# #~#y!~ ~ ^ W > l n S W L \ R Q V W M W V E @ F e H I N L Y L e \ \ Z b A P Q L ? [ < W f [ W M R X D D P Q K B : Z S Z ~ ~!  ~ e S _ T H O R 2 R S L X U G ? W Q N 6 > X P B T P T U a S m Y F P O Z D F C G S R N J N 8 I Q X Q N D @ O Z A I 9 P : P P O L P b Y H U W 9 X P K G J T L X K a L X K H T F D G ] [ G G 8 F Q [ Q W D G O Z C V U _ R E K Q X P M C W K N ] K X I L S J C j S K ; X Z Z F \ R Q Z > ^ < d D U ^ I I Q c M ; F N E U \ d R C L b a D Y G Z @ I 1 _ b L O j < ` R A _ S D d ? I > _ J P _ R ; > Q M T J I L U [ S O U O I X U R C Y M L \ a M Z H T a 6 L F X _ O O C S n D U e E K K T L U O W T D C N c a P < K V K = P H c Q V G U U P a D L b S ^ D R D I F A R c 8 E U d O < C F Q K J 9 J [ J 6 P Z M I K U > \ C m W > ? = O O Y W T V [ ~ ~ ~ v S U R U P R S P R B ? I : F H W _ I < I O Z = C R Q Q N L V R P M H L < S U M X H M d K V T \ A R T E K K @ ~! "~$ #\"  ~ \ Q I D ` 6 Q 6 L J I U M P Q C C T L N Y G W O _ W O G Y X V _ : I Q H O [ ] [ E ` ` \ M N Q Z [ S 1 _ W! $ * /[. ' "M ~ ^ M a a ] H N G E = P W ? V L Q G 6 S T E O ? S [ P W _ P Y Q X \ G O I H J ? D t H @ > b U F W Q U D m" ( 7oEpA"0l$~!  S F F 7 X Q X [ = J M O V V O X ` D C ` a G G G P O F \ J ` = _ J Q C P ? P U O K [ Z f > M X h O B W ~"h+]@ RLLt6m& !> l W M G ` B B X P : ] H V F F Z ^ ^ U _ Q 5 M S N \ G E ` a R D M C D b X J S G b J O = V ^ V Z O Q V n" (48'F A/0~% !% T q Z M K D I J K V F O U D @ a \ N I F L X \ W J T Z E Q Y _ G L R W D D B e W B E \ 3 I _ P ` ^ Q X u! #~* /~-~' "6 ~ V J K O F S ^ Q E [ c J h [ D H ] V V T L O V [ Q P P Q V E P U \ T M X P f E a A S W ^ Z W 4 > C 7 Q F S! "~#~#H"  ~ d P > ? = H P = L H ` 6 ^ _ [ T B S L P Y P Z C G 6 / F I Q J M Q F W = E I @ M = O 9 D l Z L O ? ? 7 J T U n ~ ~ ~ ~ > I [ I S B ^ ? ; E R J d T J g R N e K U A ? E ] M R \ S J _ S J W Q L ] K O C H C > b L f G Z Y T M W L H N G ` ] g < J G S N 9 K R = A O ] d Q J I S E P I R U J U D E B R j G X \ E \ ; B O E [ V V L I [ @ K X H = D G X Q > D W S N M I ^ U d ^ G ] R ? H _ U P j @ > L R Y N L L S U T f C ] P B @ S T L G h I S C @ _ G C S P L _ R W ` W J W G V R J O D _ B K G ? m K R P N @ Y @ a F Q M G N f M H P m Y K V / ` W C m D X L N S J ^ F Q T B T C ? T U 9 E S I E R \ O A = O P ] I P E O U S M X P b < Q L Y L P 6 N ? [ L V S a \ W I > L N R J Y [ N ^ N d C F K N ` M H L M V P G > I R H T G G [ Y H 2 M I G ? ^ R e P A O Z ] h 4 R P ? T / 4 A D H G ] ] Y h N > Z I S D P ? [ : P K [ Q Y K h L ; L H A W P a H ] [ ] S D Q R W H K O U V M O P F Q G @ L I U ^ . @ Q ^ G F l E Q X K P U W = W E E = T S W V O T B H [ P P O V Q F W P d R < B [ L O A I F = H d Q P < S I b R P P I [ N V J c N H E J f M O P I S V N V ? J S ; J ? N B J K f P f S @ K ] Q F > > Y H F [ M O T i M Z V N R E K E P F V 9 T T A O X J E L J Y J Q L \ S M O J M ; P X Y A V P D ^ L M A P Y i R X B b T @ C E \ N O a Q D R K Q L R O i X @ H R S M D \ X E G [ U g Q M C [ H Q \ H T b K M ` Q G Z O n J L k K A N @ W A Q [ O K \ S Z : C S Y G N I b ; J P Y R ; P Q K @ O V 6 K X t G U S R E O A ; L Q . L K ] I Q [ O b ] F @ N Q U B E 4 P W R ] ] U M A W _ C D Q d T > U Q N \ [ \ X C Z E W V X h I _ W B I @ ] ; M A B L C h F T S O B R T N T S J W \ I R F J N S Z T P [ J Z N K P O @ O P L Y ] 9 G d V \ ? \ J U I L A T N ] ] F b Q \ @