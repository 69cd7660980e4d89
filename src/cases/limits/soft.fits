SIMPLE  =                    T                                                  BITPIX  =                   16                                                  NAXIS   =                    2                                                  NAXIS1  =                   96                                                  NAXIS2  =                   72                                                  EXPTIME =                  600                                                  DATE-OBS= '2027-01-07T00:30:11'                                                 END                                                                                                                                                                                                                                                                                                                                                                                                                                                                                                                                                                                                                                                                                                                                                                                                                                                                                                                                                                                                                                                                                                                                                                                                                                                                                                                                                                                                                                                                                                                                                                                                                                                                                                                                                                                                                                                                                                                                                                                                                                                                                                                                                                                                                                                                                                                                                                                                              Q O Q Z P Q S G Q M F H S U I U > G D H Y H T K Q G O N E ^ N b G K P N G W M F X E N B I N R M R K K F K S W [ T T Y ] V H T N C W R P A H W M F [ P M N I M F Y X D Q X J E Z T L O S D U M Y N J V _ \ L O N Z O O H G L N K R G Q N = Y R K V N S N K H N N G Y T O R Y R O N I J I W O R P P L I R M L G I P Y P E G J B S Y W R W N F W G Z F L M F I P A Q V [ V V T O S ` D H X S O I 6 ^ M E S V Y S U H G I A X V @ Q Y D W R O Q H S C L C Z T I S : C T R d A P J U T D ? P Q W M W @ P G P J P G K Q R ? Q M R N R 5 O S O K W H W L K ^ P H P S R T M N R Z T o M J E ] N ] M ` R T Q _ U S [ P K P M ; F G Q E M K L U T N C X E G T T S @ T H O I H U L Z L [ C Q Z G F K ? 8 W P M [ _ G O K U J \ W D e K Q R S V T e \ K b ] ] Q S B L V X X K M R K a T G P O L I c J G K Q P O S T N F X I ] I K X G _ M F ] H I T J U N I E T V ` F L Q R X M Z U U M P W S V N H K F W ] G T W D Y S G Q M E W 4 H L P F M @ F T I Q [ O M G P V J G T O U Q Q V _ K G G V J T T R R V Q Z N G ] V L R M G J B S B P @ P T L L Q f L W E H Z K \ S N M M ] U U G U ^ H Y O S N M A M K L N J T R I E J T L k O X [ T Z M > K K P ; N A X N P V L N M S @ Q U K N K K U X V R L b U U N E F Q ` L T V R T L T N T E < I 6 J O O I W S N D J X O Q Y T Y > U O J N A I M [ @ K H I F Z P D X = Q P M F Q R ? Q I X Q S F W J Y N N J J N R F A P R H < J B F J Q N 8 O B O T V N R N \ F N G N Q T O ? Z [ W G V R K N T M [ Q S N O K S E [ D P C J O F L K G L S Q > ^ T K S ^ A H X B H N J Z S S O A G U V D U D L [ C K M @ R G P F ^ Q K ^ H J L H H L U U N L O N V Z C T ^ Y T V C S I @ H I L T K S \ K P X J R S H N G O U K C Z ] O G S E Y Y a P Z L O W J T ` @ K N L C T I ; X @ M D @ K W Y Q J L K T O O X Y C T U V I K \ S U M ] R V e T Z K E N J Y G T Q P @ O H < Y D @ W Q K F : U Q J F ] I U O Q [ L M Z ] S ] J \ W V Q N F R e Y T M E X Q M T S O R [ C Q N G U I > S V ] P H L J X N E P [ O [ W L T O W [ R O L V ] r r n T T b T U P P T P ; Z F > Z Z S D S L V N S P ` O P N Q M C L X T X s ~ y | g Z Q R K Q A H C G S F P B N K U P Z Q H B R I [ U O T O J F O @ Y K P T S X O O E S S G \ N Q K S J ^ Y r ~! ! !  ~ m \ P V F = X D W M B W S T P F O V U S M B ^ M N R X T X B W ^ ~! !"!l!Z!  ~ i N \ L X H X H I T Y Q Z R J ` R P D B G Y P 7 E E D Q Q H P _ Q G G T Q R T X M Y R O U J O [ @ P }! !q"J"~"U!~!  x V X O O M P G U K S R O \ O X E H I F L D K B R F N M X Z ~! " #D$ #~"~!  ~ g X a X D G X X T S R G Q L J O U K S F Q X T X I V E B ] F W S L I F M V I V V N ] J B T S Q Y _ ~!~#m%j&~%~#~" !  r ] Y J D R L X L Q P D T K d R P M F N D S \ Z e N H W e! " $#'u)C(C%u"~!  w R J N J O A V R G Y L M C J G H K K M I R M V T I Y T U N R [ P V V D T O Q X J P O W < J Z Q q! "~& * ,"+ ' #Z!R ~ T R M Z L F Q ^ W K K N U G N C R M Y V L X P ] F I W y! # ' ,z/~.x)C$`!~ ~ Z R M X L K V D T W D J E T S G M L O F [ V T { b ` W W U O F T I ` P N L E J R T T O Q I L S ~!>#~((-d0{.~) $t!~ ~ [ M E H C M L Q Z K O H N > S J Q X F U R L Q X \ W R ~!=#|(~/?3 1U*~%>"  ~ [ P S @ P X J Q E T a Y I E Z L T T R U k ~ ~! !  ~ ~ b O \ P R P = K V N K H C O P X N O Q T v!@#~'~-P/~. ) $ !~ ~ w M T X P I P P C L Z J I M N W M B W \ L Y Q U R C T ~!## '~-~0B/s)~$~"  ~ a P O I G M Y Z M R S Y H U X I Q P S u ~!G" "~"m" !  ~ X W [ Q T P K Z M I R R e L G K N J W q! "x%~)l+ * &F# !% ~ P L Q \ a R ^ G ; S N M N E T C C G P G D K R M D D J g! " % (W+ )~' "~!E ~ j P B H ] M L Q R T X X M O S X Q P _ ~! "~$~&F& $8"R!  } W ] W L Z J Q b R K X L L P G P G Q M ~!l"~$~%~%.# !~ ~ p U G X C I H Q M V P ] X S T ? O S L U ] M K K D _ H H ` ~!'"-$ $~$x# !~ ~ g D T P W ^ S O N V P E U S P T P d [ y ~" $~(R+1*~'~#~!z ~ R R E ? M J ` Y R O P X O J I Q U D S W ~!?" "L" !b ~ s i U T A E M S K G G B Y H F C V K E = S S \ T N F G O P T i ~! !r!~!~!  ~ m W Z N Z H D H B O _ U T Q M C R H P R j ~"b%~*~.~. )~% "  ~ a ] > F P P S K [ M F L I L O O M R R O i ~ ~ ~ ~ ~ f ] L R I K L N O [ I J O M P P V X D M M T Y W Q [ G L J R D R V h ~ ~ ~ u ` P Y Y N \ L S M Y Q ? F P R G J I H M T v! "5%~* -~- ) $~!~ ~ a E Q S U _ C Q H I Q K M K S I G Q Q N \ d k l g i T b D Q C B e O U H > M M G O H M I F A O Q X Q S P L U @ Y G Y [ W a Q ` \ J K R P [ Z \ [ V ^ E E P S I M K W L L T k ~!~#~' ) )"& #r!S ~ ` Z W H F F T G P P J P L F G R L J H N O L N P Q Q N V @ R L O \ D J J M Y T L Z S J Y J S ] Q M F N Z S J J M H G Q X M Z K D J ] ^ Z V I L A G Q U K W O I @ T J C W R ` w! ""#~$/$~# !~!  v W N N L J U O Z \ K K W U Q I M F S ` U M I D O K B O J N V T Q F O R O G Q H K R A N ] P H Q V R C D M I K j G > U B \ V O ] Y > ] L P 4 B I Y Q W C @ K M Q P T < T E S X ] ~ ~!k!~!~!d ~ t R _ d C O @ V M Q S : > N U G M : V E S J P N F I : ] A M G X U U Q J K R L O O F ] \ _ L E M J U U O D E @ K K D K P F O T S _ I S H P c Z Q K Y Y J R N C V P G U I L Z L P U V a ~ ~ ~ ~ ` \ O L O U B D D Y C H N R G O G L \ ] U K ? P U ^ M K K \ H U [ U Z J O I L H _ M G R K ] L J V M F V O U H i R A T U H P K S F U W L W Z ^ H Y T S B I L V = H T B C a M E C ? \ R _ V R Z T d J K K O Z D O C H R S ] E S R R R W S Z N Y K ? M K A P L O N 8 O = S P J D X H = H O U M P Y S N H J I c G W 8 Q N U L C a J N V R H M J C ? W J P ` M Q X K L F Z O C B I P G P R P E N Q R X I T N W T O Q X L K O R K Q W O F K D K J V Q _ Y P L V X O S O E X J O J H P \ Q E [ N P P I G X P Q R P N \ Q [ K F X ^ V U Q T b ^ N Y G U S I J P Q = V Q R I L [ Q R L L K Q R R W M C R H H < N O > M O M X T J Q N G O J J E S [ I K E S B T G P O Y A F I N W J Q O Q P Q E M N S W P W L H ] L L X C V R S G W N H X E R T S S X V L S M S N M O P S Q N ^ R B I M J Y S K Q N T G M E N I ` N N O V L I N T L G Z M P J H O Z Q J O O M K T V R Q < D ] I P R H Q V T S I H > P G L S U T T O K X K U U Q R N S O V R R [ P E M ? P H R N Y C e V > P R H F > M [ N J c F 4 V B F ; Z O K O F Q N T L D E L ] \ N F S N T L I X N K O A R W E Q C F S N P Q X R K T Q S K S J F X V G J L _ T R V J L E J R L N b ? O Y J R X ` < M N L I H [ O H O e C L R Q T V U S V d V D L a X Q C Y G K K X M D W R J H J T R \ D ` Z C D G K I I V U O J H N V e R P D V \ J < L E H E U F C D C J S L Q T U D R I C H J M S X T W P M G ? Q G N W A E Q T L N L ? W G A L N Y T I T G O I P \ U R J H S K N L Q @ > H I H X U F T R Q ^ O X T N N L O N L X S G N S M H N X W Z T Z P T [ A S A V Q H H U V M Q P F O Q I K P L X Q ^ R 0 V V H E O K U V V F Q X K H T E Q R O N L N R H T Q ] E D P M V P M J R N H X Q @ D I U [ S K P C K = D Y T ^ F [ K V K B L H H U J > H G L E N K N = M S M M a \ N U G M @ B P L V M Z T a C Y F Z N _ _ G L J 8 S O N S U N R K G N Z J [ J ] I [ R X N Q S P U R O Z M Y Q N O V M F N H P ; I K H J B @ E [ M < S I Z L H N O Y F S V Q \ G X W \ N T S L S G J K R Q M \ P \ R U F W Y L ` U M S V K U T T U L X S O ^ I Z B X \ M E M L \ I \ W ^ L L ^ U P K R D Q D P K N M I F I V Q B J M > O b D P ; L J O G I K P V R F L P T M W S E O S D D V F R P O L Z S Z O M V R \ ^ K W R [ K Q Q ^ O N @ Q F P H R P X R R W Q K N O Q T ^ Z @ N U T T E @ P S U U N U O < ? D T R H ; J H Q R M V E V P P Q V = N R ] ? M S Y O S N E S U N S M T G U Z X L S M V I P Q L Q T N Z b P X X W N O M Z I M L E O L ? J G R G K A U U Y W ? F D F 9 _ V G N Q I ` M T c _ M X Z P M R M R M X I Z J D A Y K U Q L T E @ P [ B M T N Q G W M U R P N \ Q K V T A W S W Z X G I T X U b M J X I ? R L W X P G U : U K Q T M S P K N A O P K U I C Z N S Q T S T M T ` Z J \ ] N Q J J P Q D R T I F S Z G J > [ R P S O ? P J W F L @ T N G V Q H F P O O O S J Z I K I 6 U R S O Q J P J Z U U < a L H N V K H O ? P D S K X O P L H M M Q U O L R J U L O W S H [ U Z O H D B T N ] S X D S L H G R E H S M R H X M a G E O K T I J G U V C Y W V M X X J S \ N M R I Q @ V D N ` C Z Y F Y V P S K R V R T O W B R G O P T Q J K b P E I D U X Q L G P U E V C D J K V A P U F Y F I R I L \ G L U Y Q Y U J Y P K T T I W I I P K ] \ O R [ R E I V M T A W N F Q Q \ J X R _ Z X R U A O X : @ H V G V I H J F J S Q I M E S V Q P Y G O H H L Q V @ < U K B M Q W O M [ J Z H G R @ Z G _ E I R Q Y p [ ^ d N J D H A K K Z O [ I O K C Q Q M J V W N N M L U R I M J e J X B H Q M U K M ` U C ^ F Y [ O A \ V L e T V J N R V ? Q \ P U J O E R Q P H G O Z O E R ? G E I D C O R N T _ Q O j t ~ ~ ~ ~ m V S J M M R J G Q D U J K S V R P P U O F X Q W 7 A K Q Y \ E W I I I U V W W O J S P > H O V M S > M B W J Y K O Y Y G W C M Q O M J T P I G L F M K L G D X M ^ U G G K B S ` a ~! !P" !~!  ~ g ] P S H Q Z D J G ` C ^ K P Z R T L G K F D _ F O @ I 9 N Z L \ D L K P O T ] R M S O L V T ` S L < T D E F F N N K Y H K N K S M J E A ] M V N Q E O E E Q K Y L S M I a K W p! " # $ $ "~!j ~ m M I Q K N J e G ^ Q O E G P G E Y H U 8 K W ^ V g K D K S W U E L Y Y S \ ` T L X L U I Y A J J Q T < R G W T \ N M K L Y L I O S K K O P U U X K G M G E Z Y L Q M C S U f ~!\# %I&~&b$}"U!  ~ W E I D Q U G E G K S J I K T A C e V W U O T D T I N P B K J Z R U b _ ~ x r X _ P B S P X a F c Z O Y V a M C P P ? P N M T G H H F R L J N [ R X M K E V f G K S a Z [ e ~!~#~&~(g( %t# !  n b R P I M F T S I J Q L X @ F \ D N Q Q [ Y G C D O B L X O V I b p ~ ~! !  ~ ~ W S R J M I C D I U U D N L W G Z S L P S X P V K M [ M Y H Q S G G S O J N \ O L T L E W d ~!m#%& '~'-% "~!  j S I M O P W Q J M T S Y K O S U L K T X R I 8 E V O Q H R M T L s ~!7" "~"*!~!  ~ b N Y @ Q P O F V Y E N b ` O Y T T U O a Z X [ J M K O X B L R ^ H 7 N M D [ X V Q P L Z ~! "E$2% $~#q!~ ~ i Z M I Z N J K M M H G K > N N T ` I W Z Q O N [ F U L G S K A h ~!I"~$j%~%9#~" !  r \ a G R P I M ] E O B L M [ O D Q P R M J I Q M N C W G L N H U W M V [ E D X ] \ K Q J Z ~!9" "k"c!~!  ~ e E W d G M K W V Q O M M U V P a ^ F Z R U : R H F V W V V \ P u! " $g'~*$)g&9#2!0 ~ W R E F R R L E G O Q K S N N S O Z L O j V X S S [ @ R Q S F R K [ Y > Y J F Y R K F P X g ~ ~! ! !  ~ u T W [ R G K [ K S M K ; I i Q Q O S N U Z K O P Z G S ] S K k O m! ",%~* ,r,3(A#~!~ ~ X M P K Q R I P F P N Y Y R S K S Z M R h f ] l ` Y S J J N R S Y O K N U T Q \ @ J Z E L \ Z g h x \ N G O P U P Y T N V O W E D W U Y L O L S 8 S P W Q W P X I V N X I f ~"O% ) +~*~'e#X!^ ~ P G N Z R M Q M H S S @ Q L G E V O O ^ z ~ ~ ~ ~ k S _ O I X Q H N Q P T Q S I L V C G E R J O [ Z H T A F \ J I K F F I M L a W M D G \ Y E G S O S P @ L Q Z X I N Z B X ~!{#Z& '~' % "~!  ~ Q C @ O W N N O Y D L I F M P D N G Z ~! !~!~!~!  ~ p P > W L K P H V I E \ S K N L J ` E \ O N I W I V K A ] X [ D d M S C B R C J N R K K Y Q ? M O R H N W V K X U T S U x! " # #~#s"n!^ ~ g N I N I R O O 7 D P T ] U B V V S b ~! "V#~$;#~"s!E ~ U Q P E H E J S = V K K R W L T U U V H K ` [ M N ? V ` Q Q L E ? K N Q K M T Y X E I P K ? T ^ N S N N T @ O P f B T b ~ ~!2!Q!]!  ~ t ] G R F L M S Y Y W X S Q N D K V K a ~" $ &~'~&~$t" !  p ] P O \ J H K T B S W N U Q Z M N < H O D M T P M O D K L I P O O R H I J U F Q M Q J Q T P I I V E P O A P L L F W K a h { ~ } ~ b ] ] E S T ; O D H T R L L W W U X P P ~! "3% (s*l)d& # !  ~ d F A O Z H X N S N F H R Z R Q ] J O W L M G Q X R M M N T Q J J V B S O O J J d ? L W N D T E L N P X Q E N T J W S V W e O W W < W E > L M F Q K > N L O U U P J O I D ~! " %*(|*C) %~"~!  } L S I G F C S S Q T S I F F S I R O O T N O C _ U R M < N > T K D H V Q R T S L L Z J Q N Q F X [ S U L N F T @ a E I N S R S K V ^ 8 N V I T T _ G Y a E E ^ F T U L N [ g ~!~#~& &~&<$ "  ~ p M V Y > K L E S G S R S T S V K R I F [ S f M D I W M E N E I X O O Q N O L L H U H Q P E R H Z V F E I E J T L L E P S S = M J I Q M R ] N M I ^ U Q J R J K G M G K P B Z ~! " # #~# " !  ~ b @ T Y L [ < M N J M L M H F P ] X O N G I Z P A S R G A L H ^ L H M U T J Q N P _ Q Y \ > T K I R ] O S G K ? J Y Y \ H Z I R d Q M b K G T A T V J Q Z Z I ^ I \ V M U I G ^ ~! !f!~!\!  ~ z Q V S D S @ W N Q G S N Y B P B R R H O G L K X H S T D S R T V ] S O S K I N P R A E V Y G W \ V M D D S S V L A d c Y Z Q ? ` P Y R T Q U L X T P = K O J X H G Q \ C K J U V a } ~ ~ ~ y Y V ] [ R K B L P N L X Z Y P X X K N I Q U U P V N L P M P L C Q K L O Y N > N O S ] R H F K T C K D C V X M C U D E J Q T L K Z U M U N N P J H Y V P U h Z S [ O ] I U [ G M P X I _ X h ` K W S L ` d \ M Q E J T L K P P [ M G X G @ W Q O M E W S P Z W U P ^ M R N K K W S W L W N R Q I B ` I U B N S Y K O R Z O O I D F d D A S L N K V M ` P W L ^ O H ^ K E Y N G L T F G U M Y P O Q N M I T X S N U U D I G Y ] _ D [ @ T L Q ? V ^ N P C D L R W B Z G D [ C [ K U = N E K P T P H N T N Q R W ^ C O B M T U I J I W O H T P T X Y Q R D S H V R C K S B B N ? G Q D N B U W J \ Z H O ^ C I H K Q T Y L R I M X E S [ Y P > L Q C W P D P O R Q Z S S J L Q S X U I U K : V V G Q R K P _ N K A J S : X Q V K _ A V H H K R ? Y P I X D D J N N X N R V K L L U L C I N P Q H M J E I ] J E J Q ` > D M V I Y L M Y K G L L P M D Q V U E H Q M O ] [ J U Z [ P B P N G D H \ R F T O K O D X R D L [ I D M L B U Q M C T @ ? M V I H U = @ ? b N P W M P T K S P M _ N P Q Y L G \ S V V R U E D T K Z H U R X A M K J I P A G ^ U V S P F S G ] N a S R S X N L N Z O S ; P L Q J K T M T E G O N F H R Q R T V C N V S H Y K Y G H N ^ R Z J C Y L R J C Y Q J V J T T M @ ` L G G R ? D 8 O J U C V R Y T L R C S S S ? < ] J J M R D G N K ; T P Q H [ ] H N N I _ N X D F _ Y D M Q O S J H N 7 > Q U Y V ] S U D J < P T N O R a Y N T W 4 Y W U M b K R T W X I Z H G X L Q I I J F P U S H J M M P C B P U Z [ L L R S U A 7 O V N \ G N O K H K K L M K [ K D Z R O I X P O O T K Q L \ S O P M M B = B M T Z @ S N Q G J Z O T ^ N R N S \ P H Q K S Q W R O ] J J V S E S ^ V = U A U P Z M D A K X W V P B K O T V T Y A L c P V N O U R Q K V E V O P I S ? T Q V V h : \ < C M O [ \ J J \ Q N H E M P Z G \ X \ V V L A a [ J M P Z I M C T L > J F P G \ D Q P E U Q ` Q : O Q Y g D I W N M U L M L I H J M V U [ G [ J _ V O U Q A N K U ] N h O T R < I R b K K X M > J ] H J M E V T ] M R N ] A V P _ R V T E Q M X O S I Z M Y K H N B V S N Q D C M Q T F R L = F V I Q N K _ P T T P G P O P J T \ F ] Q U B Q F S F V G K G G G U A ` G R P U Q @ O V P a W K A I 7 I P P > R P K D Z L O K a O P N R H R T O Z R U X O Q X U O ] R \ W R ^ P W V N R O E Q T N R G A X [ Q M K N X M H Y V D Y R R N P O D G R M J W C X D F K M W J A