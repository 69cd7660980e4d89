SIMPLE  =                    T                                                  BITPIX  =                   16                                                  NAXIS   =                    2                                                  NAXIS1  =                  100                                                  NAXIS2  =                   80                                                  EXPTIME =                  120                                                  DATE-OBS= '2027-01-06T21:02:05'                                                 END                                                                                                                                                                                                                                                                                                                                                                                                                                                                                                                                                                                                                                                                                                                                                                                                                                                                                                                                                                                                                                                                                                                                                                                                                                                                                                                                                                                                                                                                                                                                                                                                                                                                                                                                                                                                                                                                                                                                                                                                                                                                                                                                                                                                                                                                                                                                                                                                              K I R I M H T K F a ? H M N P V G I N \ [ ; L M U I U R E K U W S R U W P R S H H T V H O J V O V S G Q Q S M O Q Q L O Q A T D \ J S J e O I T W V Y N L T M I Q H C Y M C C U Y K H K U I \ H Q J A U H P G Z R W \ L D I U ; M W W Q K J X M C U L I K O F W K I M D P _ Q G T W N Q E R U R R H H I F U F S [ Z ^ L J R H J J O C K ` N Q Q S W U L L N N ; L T K N J X V D X O A N R N R K Q M R T U K T T S T Q W O R O \ E W J M Q X L S T R P M R S V N P W H D U W K H J Q G C W O O M L T K J L M D Q ? K C I J ^ S J D G M P J M R O M I N H Q M N R R F Q J Z O Q [ R J R H B E K Q I E N W U V Z J b T P Q G L M T L N G K U S X O ` R Z [ S L T S E P C Q R ] N L L N I M N H Z O D T R F E [ G U I L T Q Q D V S K R Q Y U L N K Q Q M ] M N Z N F X P P I Q V ^ P I < X I K J L I V I [ R J P M e G Q K U W S U D U L R S U J N J M V S X O N ? M U L S Z W Q @ Q J G R G [ S S [ P M P M M X O J V S C X M O F Y T H M L J M S F L < R Q L L P V T Q O I R Q V Q V S C O N N Q O K \ N I U V E Y = W S X Q J O Q F I T G Q L R X Q H X G Z W V K F O G Q R T [ J Q P W G X D P P S L R ] K M A O G T B M I J W K V T ] F M P M L S R O J M _ O I K I [ K P K P O Q X P P S H P N G H S T I U @ H E I X I S L Q H O N F \ N ` H L P N H V M G W G N D J N Q M Q L L G K S V Y T S W \ U I S N D V R P C I V M H Y P M N J M G W W E Q W K F Y S L O S E T M W N K U ] Z L O N Y O O I H L N L R H Q N ? X R K U N S N K I N N H X T O R X Q O N I K I V O Q P O M J R N L H J O X P F H K C R X V Q V N G V H X G L M G J O C Q U Z U U S O R ^ F I W R O J 9 \ N G S U X S T I H J C W V B P W F V R O Q I S D M D Y S J R < E S Q b C O K T T F A P Q V M V B P H P K P H K P R A P M R N R 8 O S O L V I V L K \ P I P S R S M N Q X S k M K F \ N \ M ^ Q T P ] T S Z O L P M = G H Q F N K M T S N E W G H S S S A T I O J I T M X L Y E P Y H G K A : V P N Z ] H O L T K [ V E b L Q Q R U S c [ L ` [ [ Q S D L V W W L M R K ^ T H P O L I ` J H K Q P O R T N G W J [ J L W H ] M G [ I J S K T N J F S U ^ G M Q R W N Y T T N P V S U N I L G V [ H T V F X S H Q M F V 8 J O Z U W E H S I Q Z O N H P U K H S O T Q Q U ] K H H U K T S R Q U P Y O H [ U L Q N H J D R C P B P S L L Q c M V F I Y K Z R N N M [ T T H T \ I X O S N M B M L M N J T Q J F K T M g O W Y S Y N G {! !4 ~ ~ H W N P U L N N R B P T K N L L T W U R M _ T T N F G Q ^ L T U Q S L S N S G > J : K O O J V R N E K W O P X S W @ U O K N C J M Y B L I J H X P E W ? Q P M G Q R A P J W P S G V K W N R y!~$x&~$V!} ~ U I > K D G K Q N ; O D O T U N R N Z G N H N Q S O A X Y V H U R K N T M Z Q S N O L S F Y E P E J O G M K H M S Q @ \ S K R \ C I W D I N J Y S S O B H U U E T E L Z D L N B Q H P H g! $n. 3~-x$p!  R M T U N M O N V Y D T ] X S U E S J B I I M T L R [ L P W K R S I N G N T K E X [ O H R F X X _ P Y L O V J T ^ B L N L D T I = W B M F B K V W Q K L K T O O W X E T T V J K Z R T L h!/&~4~=F4F&b!  ] K X H S Q P B O I ? X F B V Q L G < U P J G [ J U O Q Y J H P T N Y J [ V U Q N G Q b W S M F W Q M S S O Q Z D Q N H T J @ R U [ P I L K W N F P Z O Y V L S O V Y R O K O N V R R F W! $~-~4 -~$~!  F Y G @ X Y S F S M U N R P ^ O O N Q M E L V Q N V U O Z S O L Q K Q C I D H R G P C N L T P Y P I D R J Y U O S O K G O B X K P S R W O O F S R H Z N Q K S J Z O Q W N O Z I I O M U J i!~$O&~$u!~ ~ V T P G O U T R M C \ N N Q W S W C T O V X K Q U _ ~! !I!  ~ _ J W H J T X Q Y Q J ^ Q P E C H W P : F G E P Q I P ] Q H H S Q Q T W M X R O T K O Y A I V ^ O R O K V L K L U O O M P H \ {! !7!  ~ V W F I J G M E K C R G N M V P P T [ Q H I V < T V ~" %Y'@% "  ~ X S Q H Q M K O T L R G P W S W J U F C \ G V R M J G M U J U U N [ K C T S P U L W X U K H I I V ^ T W W K F Q L W L Q P F W V s \ S N G N E R [ Y b N I S N V R H T P K M Q I K K J O V! % 0 7G/~%Z!  Y E J H I K K M J Q K R P G U R T N Q Y P U U E S O Q W K P O V > J X L L ? O N G H W N W X R L Q M Y L G Q \ V K L N T H N E R N X U L W P \ G I Q P Q D G R S Y P M R J M P M W L L V U!c'~6~A~6~'~!_ X N L O F V K A W F L M R S O G S J ] P O L F J R S T O P J K L L M O R G K T J Z T P O L F I E M L P Y L O I N @ R K Q W G U R M P W Z U K O L E N S N Q ? K P L L N R B P W K Q F S _ e! % 0,7 0 %F!  Z S I O O U W O P K Z P R P @ L U N K I D O P W N O P M H Q U G S G P N N R [ f L S W P J P P D M Y J J N O V M D V Z M W Q T R D N V N H T \ C Y K E W T R O O J H M W Y M R R W I T W M ~" %,'~%V"  ~ R I T J N I S Y Q S O L X M I R Q b L H L N J R O Q P P W K Q Q I O V J L P [ ^ R \ H = R N N N G S E E H P H F L Q M E E H L Y L Q N c Q l @ V M ^ O C I [ M M Q R T W W M O R V P O S I N ~! !d!  ~ _ P Q O Z V L X K Q _ Q L W M L P H P H O @ W T F M R Y = U V V P H W E J I Q M U P [ W R S A O S L T [ N K L E ] I H S Q S D X L R L M H O B S O V \ S O N U P G T S P T P a W _ J K T R S R Y S Y ] I P F A M K ^ X R O P W O K J Q T E M @ I S _ W M T R N ^ S S C G M R K H H C X I G E U L F ? S R Z T N G H O O P U Q H O M ^ E Q M O X N Y H F I D O ] U S Q M E Q I O N O A Q G Q Z S Q M K J O Y A H P P S K Z M G L J L O O M Q P I P P [ K Q R J S K Q J L L N O Z J K O N P P U W E M M S X V Q Z H M K R E N I G O H T H K J V X N Z L S M X Q A G O R H K J I M Q Z X M U M Y K L Q J U P E P S T ] D Q I J Q L M K S J H Q P M W X W U S [ O ^ E Q E C b O T I @ M N H O I M J G C O Q W Q S P L T B X H W X P U F S T H J Q P Y X Z Z U \ G F P R J M K V M L Q X ^ V O T I \ I _ P Q S W V I G H S H P P K P M G H R L J I N O K L M O O N U B R L O Z E K K M X S M Y S K X K R [ P N G N X S K K M I H P W L W J D K [ \ Y U J M C H Q U L V O J B T K D V P W N M ` X ? ] M K W U Q N N M K U O Y [ L K V U Q J M G R ^ T M J E O K C O J N U S Q G O R O H Q I K R B N [ P I Q U R E E M J L g H @ T C [ U O [ X @ [ L P 7 D J X P V E B K M Q P S > S F R U O M E U G W ] S L I [ a D O B U M P R < @ N U H M = U F S K O N G J = \ C M H W T U Q K L Q L O O G [ [ ] M F M K T T O E F B K L E K P G O S R ] J R I P a Y Q L X W K R N E U P H T J L Y M O Q J D J B R P G Q M L O T C E E X E I N R H O H L [ [ T K A P T \ M L K Z I T Y T Y K O J M I ] M H R L [ L J U M G U O T I f R B S T I P L S G T V L V Y \ I W S S C I L U ? I S D D _ N F D A Z P W L E L K \ J K K O X F O D I R S [ F S R R R V S X N X L A M L B P M O N ; O ? R O J E W I @ I O T N P X S N I K J a H V ; Q N T M D _ J N U R I M J E A V K P ^ M Q W L L G Y O D D J P H P Q O E L O Q V I T N V S O P W L K O R K Q V O G L F L K U P ] X P L V W O S O G V K O K I P Z Q G Z N P P J H W P P R P N [ P Z L G W \ U T Q T _ \ N W H T R J K P Q ? U Q Q J L Z Q Q L L L Q R Q V M E R I I > N O @ M O N W S K Q N H O J J F S Z J L F R C T H P O X C G J N V K P O Q P P F M N S V P V L I [ M L W D U R R H V N H W F R S S R W U L R N S N N O P R Q N \ R D I M K X R K Q N T H M F N J ^ N N O U M J N S L H X M P K I O X Q K O O M K T U R Q ? F [ J P R I P U T S J I @ P H L R T S S O K W L T T Q R N R O U Q R Y P F M A P I R N X E c U @ P R I G @ M Z N J a G 7 U D G = X O L O G Q N T L E F L [ [ N G R N S M J V N K O C R V F Q D G S N P P W R L S Q S L R J G W U H K L ] S R V K L F J Q L N ` A O X K R W ] ? M N M J I Y O I O b E M Q Q S U T S U a U E M ^ W Q E W H L L W M E V R K I K S Q Z F ^ Y E F H K I J U T O K H N U b R P F U Z J ? L G I F T G D F D K S M Q S T F R I D I J M R W S V P M H A Q H N V C F Q T L O M A V H B L N X S I S H O J P Z T R J I R L O L Q B @ H I I V U G S Q P \ O W T N N L O N L W S H N S M I N W V X S Y P S Y C S C U P I I T U N Q O G O Q I L P M W Q \ R 4 U V I F O L T U U G P W K I S G Q R O N L N R I S P [ F F P M U P M K R N I W Q B E J U Y S L P E L ? F W T \ G Y K U K C M I I T K @ I H L G N L N ? N S M M _ Z N T H N B D P M U M Y S _ D X G X N ] ] H L J ; S O O R T N R K H N Y K Z K [ J Y R W N Q R P U Q O Y M X Q N O U N G N I P > J K I K C B F Z M > R J X M I N O X G S U Q Z H W V Z N T S M S H K L R Q M Z P Z R T H V X M ^ U M R U K U T T U L W R O \ J Y D W Z M F M L Z J [ V \ M L \ T P L Q E Q F P L O N J G J U Q D K N @ O _ E O = M J O H J K P U R G L P S N V S G O R E E U G Q P O M X R Y O M U R Z \ L V R Z L Q P \ O N B P G P I Q P W R R V R L N O P T \ Y B N T S S F B P S T T N U O ? A F T R I > K I Q R M U F U P P Q V ? N Q \ A M S W O S N F R T N S M S H T Y W M R N U J P Q L Q T N X _ P W W V N O M Y J M L F O L A K H Q H K C T U \ d S S J H < ] U H N P J ^ N T a ] N W Y P N Q M Q M W I Y K F C X L T Q L T G B P Z D M S N P H V N T Q P O [ Q L U S C V S V X W H J S W T _ M K W I A Q L V W O H T = U L Q T M R P K N C O P K U S ~!4!{!% ~ ] S S M T ^ X K [ [ N Q J J P Q E Q S J G S Y H K @ Z R O S O A P K V G L B S N H U Q I G P O Q X ` S [ J L J 9 T R S O Q J P J Y T U ? ^ L I N U L I O A P F S K W O P L I M M Q T O L R O ~" & (~& "  ~ X Y O I F D S O \ R W E R L I H Q F I R M Q I W M _ H F O L T J J H T U D X V U M W W K S a v ~!  ~ z G U E N ^ E Y X G X V P R K R U Q S O V D Q H O P S Q J L ` P F I F T W Q M H P T R!+%~1~:62 & !  ^ U G X H J R J M Z H L T W O U Q I W P K S S J V I I P L [ [ O Q Y R G J V M T C V N G T y!~#~%~$ !~ ~ Z R T B O W = B H U H U J I K G K R Q J M F R U Q O W H O I I L P U A > T K D N e!~(~:VGM:7(~!n Z R B Y H ] F I N I J W H P [ L K E I C K K X O Z J O K D Q Q M K U V N N M L T Q J M K l ~$ + 0h+v#~!  T N ^ T D \ G X Y O C [ U L b T U K N R U A Q Z P U K O F R Q P I H O X O G Q A T! %~1~: 2 & !  b ] P K V J Y M S M N L P J M N R K H Q E T K K R U R P P T O G W Q V : C L Q W Z F V J V! %~1 8~1 %p!  _ P @ I O U M S A M C V K W L O X W H V E M P O N K S P I H L H M K L H E V N \ Y ~" & (7& "4 ~ Q W D S T C I F S O R I Q Y E J H ^ E ] K P Y Q S L H K G E ] G O B J < O Y M [ E L K P W! $ +|0~+~#~ ~ ^ T ] S L > S F F G G N N K X I K N K S M K F C [ M V N Q G O F G Q K X L S M J ` S ~! !k!. ~ [ V U Q \ T J I P K N K b H \ P O F H P H F W H T ; L V ] U d L E K R V T F L W V P V Z Q N ~!a$ %T$ !G r M Q S > Q H V S Z N N K M X L J O S L L O P T T W K H N H F Y W M Q M D S S V \ O K U P c e [ L [ P E J E Q T H G H K R J J K S C E b U V T O T E S J N P D L J X Q P S H Y W Z O Z O D S U ~! ! !  ~ U X U _ M E P P A P N M S H I I G R L J N Z R W M K F U c H L S _ X W R F B N O J N P Y N B X P P J N H S R J J Q L W B G Z E O P P Y X H D E O D L W O U I X T _ Q O M T V H O Q J N J D E J W ] P W O V H Y R L P S W P U L M Y M X H Q R H H R O J N Z O L T L F T S P G @ V N L L Q U B L I M O P V Q K M S R X L O S T M L T W R I ; F U O Q I R M S H W K N Z T @ S H L S L W B Q P O G U X F N ` ^ O X S S T O ^ X V Z J N K O W D L R \ I : N M E Y W U Q P K O [ I M \ K L X D Q L T M J X N K L M M I H K @ N N T ] J V Y Q O N Y G T L H R L B Y S Y L K H E L J M P U ^ H R P J N [ F O D L M Y O E Q O R N J I P M N E V H L N I U V M U Z F E W \ [ K P G E A O X I Q R F P V E V a H M L V U Q O M M T U P _ \ H Y Q T < R I G U V V U Z M [ _ K R L R O H O E a M Q F G R Q M G H O Q L R N N R O X L O e S T P R Y B Q Q S G R K Y X @ X K G X R L G O P K Y G H Q ] R ^ O U Y R H K Y L S M L = J f Q Q O R N T X L O P X H R [ S K g L Q _ F T T I [ Y C L \ L L P K Q Q J P G P N W W R S L S X L N \ T K X T S Q J K N R S X O K N T S Q Z B K X F K T J I C O E D D N P T P X S O U O V F F V U X L O L R ; S P V Q V P W J U N W G M E _ L S Q J U ? I V F G N X R M Q M I S S B Q M H F U N J K K X = > Y Q L [ O J W Q I N Q P S Q R J L U E H F P H J S R F Q B G Z K J K G G I M M _ V M E H Z X F H R O S P B M P Y W J N Y B J P P S P Z S T U E W J D A O V N O O X F L J G M P E N D G I M Q N Q M C R J @ V L L P I U I F [ S L N L K ^ F Z O M I U I U K C \ W Y F b M R E D R D K N R L L X Q A M O Q I N V U L W U S Q N Q L [ Q Q R T W V R K J N J R O O : F P T \ T D U U Q T T F Z N M E N O B F N O F I G K S @ U L L Q V L S T U U I L ^ Z M N A U ^ Q Q M F A L O Q L M S X W G I P L A T \ O S N N S B O P c C Q T V H V H S B J V U G R G L N R X X V W S P N F K U H J V R M S C D Q L O O V P O [ K I K S D R V N T Q X M N > I O E N S P M O E L L J P O O R I J K U G Q M Q K Q T P J I U G P O C P L M G U I V M K M F W O U Z F R S > O E I S Q L M V V U V P L Z P F L H L U P V L ] Z G B O Y I W N S N G I Q X R P [ J O V L M H P W R M N N S Q K K U D R O O K J a A L V N F S F M N P W Q F N S K V R T R [ F M P < U F @ M M G P K @ N L O T T P J O I B \ T C W T R Q N Q J Q F R J H G D R S Q S S J G G R J Q O O S N O D ] T Q N ? N @ S K E I U Q Q S R L L Y J Q N Q G W Y S T M N G S B _ F J N R Q Q J T [ : N U J T S ] H X _ F F \ G S T L N W Q S K ] T ? N P T K Q J U X A K L F S H R R S T R U L Q J G Y S c M F J V N F N G J W O O Q N O M L I T I Q P G Q I Y U G F J G J S L L G P R R @ M J J Q M Q [ N M J \ T P K R J K H M H K O B O Q N O M F D K J P R @ S X M Y > M N K N L M I G P [ W O N H J Y P C S R H C L I \ L I N T S K Q N P ] P X Z @ S K J Q [ O R H K A K X X Z I X J R a P M _ K H T C S U K Q Y Y J \ J [ U M T I E M H S \ X Q L W ^ M T S F S B V N P H R N W D P D Q R I O H M L W I R S F R Q T U [ R O S K J N P R C G U X H V [ U N F E S R U L C a ` X Y Q A ^ P W Q S Q U L W T P ? K O K W I H Q [ D L K S Q Q V P Q U O I P Z Y Q K D M P N M W Y X P W W L N J Q T T O U N M P N P L D P L L O X N @ N O R \ R I G K S E K F E U W M D T E F K P S L K Y T N U N N P J I X U P T e X R Z O [ I U Y H M P V G W M X S F S R L ] b Z M P G J T M K O P Y M H W H B V Q O M F V S O Y V T P \ M R N K K V R V M V N R P I C ^ I T D N S X L O R Y O O J E G b E B S M N K U M ^ P V L \ O I \ K F X N H M T G H T L V O N Q N M J T W S N T T F J H X [ ] E Z B S L Q A U \ N P E F M Q V C Y H E Z D Y L T @ N F K P T O I N S N P R V \ E O D M S U J K J V O I S P S W X Q Q E R I U R E L S C C N A H Q E N C T V J [ Y I O \ E J I L P S X L R J M W F S Y W P @ L Q E V P E P O Q Q Y R S K L Q S W T J T K = U U H Q R L P ] N K B J S < W Q U L ] C U I H K Q A X P J W E E J N N W N Q U L M M T L D J N P P I N K F J [ K F K Q ^ @ F N U J X M M W K H L M P M E Q U T F I Q N O [ Y J U Y Y P C P N H F I [ R G S O L O E W Q E M Z J E M L D T Q M E S B A M U I I T ? B A ` N P V N P S L S P M ] N O Q X L H Z S U U Q T F E T L Y I T Q W C M K K J P C H ] T U S P G S H [ N _ S R S W N M O Y O R = P L Q J K S M S G H O N G I Q P R S U E N V R I X L X H I N \ Q X K E X L Q K D X Q K U J T S M B ^ M H H R A E ; O J T E U R X S M R D R R R A ? \ K J M R F H N K > T P P I Y [ I N N J ] N V E G ] X F M Q O S J H N : @ Q T W U [ S T E K ? P T N O R _ X N S V 8 X V U M _ K Q T V W J Y I H W L Q I J K G P T R I K N N P D D P T X Y L L R S T C : O U N Z H N O L I K L L N K Y L F X R O J W P O O S K Q L Z S O P M M D ? D M S Y B S N Q H K Y O T \ N Q N R Z P H Q L S P V Q O [ K K U S F S \ U ? U C T P Y M E C K W V U P D K O S U S W C L a P U N O T R Q L V F U O P J S A S Q U U e}~}~}~}~}~}~}~}~}~}~}~}~}~}~}~}~}~}~}~}~}~}~}~}~}~}~}~}~}~}~}~}~}~}~}~}~}~}~}~}~}~}~}~}~}~}~}~}~}~}~}~}~}~}~}~}~}~}~}~}~}~}~}~}~}~}~}~}~}~}~}~}~}~}~}~}~}~}~}~}~}~}~}~}~}~}~}~}~}~}~}~}~}~}~}~}~}~}~}~}~}~}~}~}~}~}~}~}~}~}~}~}~}~}~}~}~}~}~}~}~}~}~}~}~}~}~}~}~}~}~}~}~}~}~}~}~}~}~}~}~}~}~}~}~}~}~}~}~}~}~}~}~}~}~}~}~}~}~}~}~}~}~}~}~}~}~}~}~}~}~}~}~}~}~}~}~}~}~}~}~}~}~}~}~}~}~}~}~}~}~}~}~}~}~}~}~}~}~}~}~}~}~}~}~}~}~}~}~}~}~}~}~}~}~}~}~}~}~}~}~}~}~}~}~}~}~}~}~}~}~}~}~}~}~}~}~}~}~}~}~}~}~}~}~}~}~}~}~}~}~}~}~}~}~}~}~}~}~}~}~}~}~}~}~}~}~}~}~}~}~}~}~}~}~}~}~}~}~}~}~}~}~}~}~}~}~}~}~}~}~}~}~}~}~}~}~}~}~}~}~}~}~}~}~}~}~}~}~}~}~}~}~}~}~}~}~}~}~}~}~}~}~}~}~}~}~}~}~}~}~}~}~}~}~}~}~}~}~}~}~}~}~}~}~}~}~}~}~}~}~}~}~}~}~}~}~}~}~}~}~}~}~}~}~}~}~}~}~}~}~}~}~}~}~}~}~}~}~}~}~}~}~}~}~}~}~}~}~}~}~}~}~}~}~}~}~}~}~}~}~}~}~}~}~}~}~}~}~}~}~}~}~}~}~}~}~}~}~}~}~}~}~}~}~}~}~}~}~}~}~}~}~}~}~}~}~}~}~}~}~}~}~}~}~}~}~}~}~}~}~}~}~}~}~}~}~}~}~}~}~}~}~}~}~}~}~}~}~}~}~}~}~}~}~}~}~}~}~}~}~}~}~}~}~}~}~}~}~}~}~}~}~}~}~}~}~}~}~}~}~}~}~}~}~}~}~}~}~}~}~}~}~}~}~}~}~}~}~}~}~}~}~}~}~}~}~}~}~}~}~}~}~}~}~}~}~}~}~}~}~}~}~}~}~}~}~}~}~}~}~}~}~}~}~}~}~}~}~}~}~}~}~}~}~}~}~}~}~}~}~}~}~}~}~}~}~}~}~}~}~}~}~}~}~}~}~}~}~}~}~}~}~}~}~}~}~}~}~}~}~}~}~}~}~}~}~}~}~}~}~}~}~}~}~}~}~}~}~}~}~}~}~}~}~}~}~}~}~}~}~}~}~}~}~}~}~}~}~}~}~}~}~}~}~}~}~}~}~}~}~}~}~}~}~}~}~}~}~}~}~}~}~}~}~}~}~}~}~}~}~}~}~}~}~}~}~}~}~}~}~}~}~}~}~}~}~}~}~}~}~}~}~}~}~}~}~}~}~}~}~}~}~}~}~}~}~}~}~}~}~}~}~}~}~}~}~}~}~}~}~}~}~}~}~}~}~}~}~}~}~}~}~}~}~}~}~}~}~}~}~}~}~}~}~}~}~}~}~}~}~}~}~}~}~}~}~}~}~}~}~}~}~}~}~}~}~}~}~}~}~}~}~}~}~}~}~}~}~}~}~}~}~}~}~}~}~}~}~}~}~}~}~}~}~}~}~}~}~}~}~