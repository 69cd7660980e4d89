SIMPLE  =                    T                                                  BITPIX  =                   16                                                  NAXIS   =                    2                                                  NAXIS1  =                  200                                                  NAXIS2  =                   72                                                  EXPTIME =                   60                                                  DATE-OBS= '2027-01-06T21:00:00'                                                 END                                                                                                                                                                                                                                                                                                                                                                                                                                                                                                                                                                                                                                                                                                                                                                                                                                                                                                                                                                                                                                                                                                                                                                                                                                                                                                                                                                                                                                                                                                                                                                                                                                                                                                                                                                                                                                                                                                                                                                                                                                                                                                                                                                                                                                                                                                                                                                                                              E S U c P Z U P H ^ R \ H N O U W M W J N M Z > F U U I P P S A K R M O ? N S D [ G T g S G N I B Y N L [ X S T G P h I [ D I S E F M = T Q T ^ H D ; L S O Q I \ O M m U Q D V \ T _ V P G!D!T!L!I"W"]"I#I#8#Q$S$L%S%W%S&R&W&W'A'W'S'O'F(O(P(U(W(M(L(6(X(A(3(f(?(M(Q(X(\(J(S(R(D(K(P(V(Q(L(G(V(U(8(](Z'C'M'O'J'H&V&M&Z%R%J%H$J$B#I#Q#A"V"O"^!O!R!L!W W @ Z X D J K N G E C B @ P O W ^ F ` S T C J O P L F T 8 _ I b K E Y R E H M b I T ^ D E H P U @ F F E C L K V W P I O O I S Q M N = S L M I d ; N L W Q O J G Z U F W O J S : P P ] S Y G j [ N L B O S e M V O ? M H I B \ N X R U W J P H J ; M I!R!Q!D!@"T"c"S#4#S#_$J$K%I%O%=&U&^&U'Z'F'U'F'C(O(g(C(L(O(X(B(W(V(V(G(I(J([(H(D(I(X(Q(G(O(8(F(W(H(R(Z(I([(d(W'S'<'V'W'G&Q&g&R%C%O%T$C$`#P#F#B"H"T"Y!O!U!a!L G M N X G I ^ O K Q a R V O X K I F N @ S _ T O \ J X H V ^ V > D M D 3 Z N Z < V O H W N F P ] = N T V V Y E < P H D O Q L U I I R > L D U K \ F j G U N D G R H S S N \ H O P Y 7 < Q Y P X O E S P J K U O Z W W I L Y K B R J Y L R R Y P D Q M K!O!e!W!>"H"Y"H#O#\#K$M$I%N%P%V&X&M&O'T'L'U'H'](J(M(K(V(S(>(C(P(T(W(S(F(P(^(W(F(L(_(U(V(e(P(S(N(c(X(K(\(T(O(R'O'O'a'J'Q&e&K&U%R%P%[$S$Y#W#?#g"e"]"X!P!T!6!_ I ^ ^ G > R Y E N ` H K \ Y J T P W L F N L N Q P X P W T N b E P P M @ < S N D U < Y C Y < U D N S < @ M P P G R E J L E G F N O @ L Z N K O C H J Q Z H K G K Q X ] b V V L _ R L 9 L < W Y B a D J E N X @ O X P E I U S K C S R X ] D 7 L H O G [!C!I!b!="U"I"S#L#T#W$Q$J%U%E%<&T&J&X'`'X'D'U'E(I(b(R(N(V(@(N(L(Z(e(J(J(N(O(G(Q(`(G(Y(M(U(O(L(T(?(M(G(N(V(\(N'L'9'U']'?&a&a&C%F%C%3$N$]#L#F#@"Q"A"T!_!S!E!E R F E Q U E ` @ R H J @ @ E S J X F ^ H H H @ ? K ? M Q U m P L J E K L H B Z R Y Q J W J Q Y R Z B H L K E J ^ Q S E ? Q c C > L ] H K L O C L G H ] ` X A S T ` M A [ R G T C C j M Y ? N Q O Q A K M L B b Z 8 N T H S J G G K H [ R ] M I U T L `!P!Q!^!E"S"L"B#N#H#e$O$Z%S%g%L&\&\&L'J'X'1'S'^(L(I(E(L(U(P(H(T(T(^(P(P([(K(M(R(E(m(Q(E(S(D(N(_(S(G(Z(R(A(U(K'O'C'M'R'_&]&a&L%N%E%S$V$Q#N#S#I"T"W"N!V!B!I!N P Q T S Q e L P F K L S @ > 8 N W U D W N X N 9 B W Q R I D \ Q T N _ S P A a T 7 J U Z U J 7 T a A P S _ N T Q V U N B W P J N B ` Q S D U D G H Z I X d W ] K L V P V @ I @ [ X ? K L G T K E Z [ K W X I D \ M J ] W H O G E X ^ _ J _ P M ] E B H!D!@!C!Q"B"["Q#b#G#Y$O$H%N%Z%f&]&P&O'R'8'D'A';(U(G(K(;(\(K([(Y(M(R(Y(F(N(E(\(d(_(K(J(;(\(H(Q(`(B(6(D(Q(I(L(G'T'`'A'K'H&G&R&U%`%^%B$[$Z#B#K#X"M"H"V!Z!>!D!P C @ F T W [ Q J Y M S M N I T S C F Q < [ F I I [ D K Q C H F ` C U Q S F [ O V E V Y N Y V E V O [ F S Q U C L G A G P J P Y E L P L M U Z N [ J N O > D Q J F K A E S ? ] U O F O D 6 N T V I X T F O S Z A V N N P I ? _ 9 a ^ Z H _ K @ S K T O I!R!R!Q!Q"R"K"G#W#H#T$O$Y%]%N%^&?&A&Y'L'S'O'I';(J(H(Y(O(R(J(<(M(D(R(L(D(S(L(U(F(^(?(L(G(A(F(W(W(A(>(?(Z(F(W(@'H'^'O'K'G&T&X&l%K%X%D$O$T#D#\#\"L"Q"7!R!R!X!T N b Q M T G _ T M N T a V f L Y J R N K K X @ N Q B M K G G Q G P L ^ Q G K U X R T Q ? Q T R X U K G Q ^ L P ] X B R J A [ U ; D L U M U > S K R B K P Q R H D [ P e C \ V L M A M W N I ? ; M P F W < O 1 D F d T > U R Y J F R P N Q O B S D ^ \ B!8!G!V!E"J"H"U#@#L#?$J$C%8%Q%^&R&P&T'Q'N'I'S'P(P(Y(V(H(K(Y(J(I(I(`(\(\(I(U(L(f(\(P(X(T(O(D(P(K(B(?(D(J(<(5(T'Y'V'L'B'6&9&C&K%W%V%F$7$U#J#E#:"O"a"R!P!>!N!Y M F L H 8 C J O H V < K B b Y L [ \ L ] G T J @ m Y F a T > R F V O ] D e ? R T D O Y K Y O D T R ? e D ] O V [ J K W X ? Q G U ` M C Z W O D [ ? [ D O W Z C M ` U G Q M N L Q Q ? [ V < N S U N A < U M b S M C R _ M W K ; R O E F J N ] C F A X Y!5!T!F!\"]"A"W#H#D#L$H$\%O%S%G&L&R&K'\'U'R'E'J(F(M(_(H(Z(Z(F(c(<(E(B(8(Q(I(Q([(K(O(R(P(F(R(N(H(T(Y(E(T(C(R(L'@'Q'L'X'Q&N&N&V%L%`%T$T$I#>#b#V"U"="S!Y!M!I!T \ R Q P X D W C V C H L M D ? > K ` = T S D ^ F ? \ M F Z G Q R Q Q U G V [ H J E L P Q P L E J H [ V G U Q Q ] M b ^ X Q Y Q T 8 D T K S N E K = K E N S K T D 8 T Q Y F \ P \ H R Q W J M N K C K V H U [ k L [ X 8 Y B P P D ` R c O Q _ I > Y Q N!T!H!U!G"S"F"F#_#C#b$J$M%J%c%E&V&N&G'B'D'T']'3(P(O(G(\([(c(Y(M(Q(I(X(V(M(K(L(J(S(F(U(O(X(W(T(N(K(Q(?(G(I(Y(Q'G'L'A'F'[&N&_&K%J%\%P$X$X#J#A#T"U"S"C!_!a!W!] V J R K C K L C J [ J ; L S ^ K L E B I I : E D T g N N X I H D Q D S M [ N K ] _ K n v n K _ ] K N [ M S D Q S F Q V B [ > Y T K D U U M V R \ I \ R V M U U D K T Y > @ I R N @ D T Z L O Y U K O : L ` I S [ I M N G K H O P A H J L F V J L I M N!_!O!N!W"R"D"P#L#P#V$F$S%P%a%I&H&R&I'M'T'X'N'T(S(T(T(f(D(H(L(D(](O(T(H(F(=(T(Q(S(I(9(Y(U(`(F(O(N(W(P(I(O(S(L'V'N'I'N'J&C&Q&U%P%P%H$Q$L#Q#K#Q"F"X"Y!<!R!U![ U Y V P L a Q X T D V P V V G W L L j M P Q N \ R H G [ O O L c H j R M E M R \ o ~!.!~!. ~ o \ R M E M R j H K I U P P A Z Y P F Q N I N ; X D @ D X ; N I N Q F P Y Z T B O L I U K P H A ? ] P N [ O [ T N I H ? O S H R I N L : R \ V M m R Q N P!P!Z!V!6"U"`"J#O#X#`$d$H%N%M%3&F&W&;'G'X'M'Q'O(O(J(J(G(B(>(F(G(F(Q(K(J(S(F(E(B(J(=(W(P(M(Z(D(E(M(N(N(D(Z(X(['V'W'C'D'Y&T&Y&O%L%W%X$R$8#_#J#V"F"P"M!H!A!H![ G X R c P _ O < C P W R G W K D I X U ? [ M Z G M [ N S N [ C W A I Y N V E Y I ~" $~&J$~"  ~ I Y E V N Y I A ` B Z ^ X D R D J J Z Z G E Q : M ^ M : Q E G Z Z J J D R k I < G K V > S ` @ h \ N M L 9 B O L O J @ P I B \ @ H Y \ K I _ L W W D C N!I!T!W!Q":"W">#`#Q#I$N$H%O%V%M&S&L&N'I'L'K'Z'R(R(E(L(R(O([(U(W(N(J(^(c(F(`(M(@(S(H(_(I(W(V(N(P(I(W(H(\(T(X(G'P'J'B'g'V&V&c&V%c%K%^$J$e#C#a#="A"E"W!C!B!N![ < I _ N D J S N = U = Q ` Z = M M > M B K D @ C I Z [ T d R G Q W Q G Q A T L h!B$~+]/w+]$~!B h L T A Q G Q W N V F T C _ [ [ K T D I T W 5 = X a X = 5 W T I D T K [ [ X I A E K N b O K ; F O V = P > N C I G R P Y R O M @ W A N ] a W U J L _ I D!O!G!G!K"O"R"W#J#c#R$R$>%J%H%J&I&J&O'8'C'O'L'L(M(Y(Q(X(B(T(U(Z(W(G(J(B(m(O(J(W(4(U(9(G(I(I(O(m(K(V(K(](A(>(D'W'M'K'H'h&Q&:&O%W%A%a$K$?#H#A#K"R"D">!M!=!I!E Q K J ; A M X Q Z > Q S I J D R 4 L I O P G U K B O M N N f G F P J B c = O _ y!~&?/~50/~&?!~ y _ O = c B J P d U _ H I M C P b O X K L ` X _ H T H _ X ` L K X O b P C A ? V ] K H M N e U Q Z S < E J ^ a S O R O E a Q P T O H ? Z J J O b A @ T Z!:!^!V!I"N"B"T#X#S#M$H$R%@%=%D&V&^&?'>'C'C'Q'Z(K(I(Y(D(O(=(D(G(O(](E(_(U(Y(E(P(N(N([(^(A(A(C(T(O(V(P(U([(X(O'f'='\'F'K&]&R&Y%[%P%I$W$]#P#S#T"K"="D!U!_!C!_ T Q M \ L ^ Y F G S M C D I S J c T N Q O m Q T S C Q W ] I _ V W Q G Q A T L h!B$~+]/w+]$~!B h L T A Q G Q W A W 5 V O g Y M U G W [ = F M P ] q ] P M F = [ W G U M Y J P N F G O < _ O W H I P K J O S N B C I J J G B R P U R ` J G O G 9 R e M B!<!J!C!H"J"P"V#E#Y#Q$Z$?%S%U%W&P&O&T'2'I'g'X'7(T(P(9([(Q(J(H(A(V(Y(S(H(L(E(G(Y(G(M(Y(M(S(L(D(S(J(F(D(K(W(N(E'K'd'L'Q'D&W&E&V%H%7%>$L$D#:#G#H"Y"H"N!G!W!F!< S ] W K X U M E W U T H _ [ J L X \ ] d S A J a B B I L c e N M A I Y N V E Y I ~" $~&J$~"  ~ I Y E V N Y I A W X ^ F B O ; T Z L S T C W b ~! !k!  ~ b W C T S L Z T ; O D D O ] ^ f N ? N F U ^ T [ V I ? S F G H Y ] C M O K > B e T F X K K U Q A!?!J!R!I"="<"G#T#K#L$K$B%L%D%F&G&Q&W'F'F'6'e'H(=(Q([(H(Q(=(T(@(D(K(`(S(8(X(@(M(4(B(:(O(P(](S(T(J(;(H(O(X(R(P'G'K'T'V'?&]&_&O%B%Q%N$j$M#M#^#U"S"f"2!_!T!N!L I M T T K E [ P U P 1 Z < D F Q M W F ^ X E Q M I L G N M H B Q H j R M E M R \ o ~!.!~!. ~ o \ R M E M R j H J I \ O M @ N X G Z L \ Q [ ~!~$7%~$7!~ ~ [ Q \ L Z G X N V O c F W T R L R L R I Z P G [ R B K T G P K X H Z ? G P E L = N O P P U d [!`!E!B!T"\"T"[#K#W#V$T$_%Y%J%W&U&T&;'S'G'U'W'O(M(I(W(K(N([(W(H(T(B(G(E(Q(:(W(S(L(H(H(S(U(M(Y(R(e(U(O(X(Q(F(N'<'D'J'\'C&Y&Q&D%F%L%I$S$C#O#T#9"W"W"T!J!<!K!M J M L ? V ? I O [ N Q b O X i U d _ H > I Z V E V S Z S I S ^ Y Q D S M [ N K ] _ K n v n K _ ] K N [ M S D Q V V ] O W S G V M G _ K I k! $,*N. *N$,!  k I K _ G M V G S a Q J L Q [ : V S M ^ H O P R G ] I H ` 4 U T B H J K = K S L N = [ V S P P!:!K!D!b"D"R"^#B#:#i$S$I%U%H%2&T&Y&V'A'S'N'G'T(M(S(J(F(T(G(I([(M(@(N(J(@(O(=(T(V(A(R(M(C(L(U(F(@(S(W(H(W(Q(`'M'U']'C'l&A&K&[%B%J%M$R$K#V#S#M"J"J"H!K!5!<!W ] Z V H 9 I Y L ? L W B S N H X ^ @ Y ] T R @ M F ? G U ? ] V X Q Q U G V [ H J E L P Q P L E J H [ V G U Q Q M b F O Y C O O Z L Q T T p!s%~. 3 . %~!s p T T Q L Z O O K S E R L U U U Q B ? M M E N R O ; O M O X X I ] d R [ S O O C U Q Y H L X Q!T!@!A!P"H"`"E#e#]#S$L$N%R%[%X&?&I&='H'D'O'F'N(R(C(A(c(Q(J(?(P(L(O(@(S(Q(Z(J(X(P(Q(8(X(Z(U(I([(I(K(P(N(Z(d(G'^'R'Q'N'Q&P&X&E%Z%N%I$M$S#H#M#G"M"C"S!]!U!\!Y F T U P L F T C K 9 W N ` Q [ J ? U S ] Q > A U R P I O a L P G V O ] D e ? R T D O Y K Y O D T R ? e D ] O V j [ Q U S I G V M G _ K I k! $,*N. *N$,!  k I K _ G M V G R G P D E d N I T Q ` @ Q L G V R P ] I ? [ 5 N a E > Q W R I H S N J Q : \ b!S!M!]!f";"@"]#S#N#[$S$F%U%N%P&U&L&J'M'['W'V'N(G(K(M(A(R(Q(i(N(I(Q(L(j(J(M(K(2(R(\(H(P(M(T(`(P(O(P(_(M(Z(D(K'Q';'R'['N&_&S&E%K%O%V$P$N#L#I#="M"G"O!T!G!@!P A N T > h S ; Z V U N @ W H V E P ] S K O J < c J F C \ : V N E P L ^ Q G K U X R T Q ? Q T R X U K G Q ^ L P E M a S V I N X G Z L \ Q [ ~!~$7%~$7!~ ~ [ Q \ L Z G X N H S O O P K F 8 Q K Z C [ W [ J d H ` Q @ N I b Y Q V H O E T a R I K J Q S D!T!J!F!f"F"J"T#J#O#D$R$E%I%F%N&_&@&H'2'M'Z'Z'S(Q(A(>(D(I(U(A(W(N(`(Q(J([(^(P(I(U(R(i(G(M(J(R(R([(F(C(K(M(D(N'W'E'M'S'B&R&^&S%>%E%X$Y$P#I#^#R"M"i"[!J!S!Q!c K K J K O O I \ [ Q ] V U Y J T _ ; N H X R Z L F G C E M Z ? W C U Q S F [ O V E V Y N Y V E V O [ F S Q U C J K ` W O C ; T Z L S T C W b ~! !k!  ~ b W C T S L Z T ; G \ R D N A T O \ L G U U K G N P L F C H ^ Q R W O E Y S N Z D ^ P D X U O \![!Q!L!L"M"P"Q#]#O#]$E$J%P%J%A&Y&J&N'F'Z'I'X'E(e(C(M(^(I(E(\(E(I(R(V(R(c(G(A(O(G(P(Z(Z(W(K(>(^(J(R(P(F(_(L(W'='K'T'K'G&[&@&:%\%X%X$G$c#_#R#V"L"E"P!R!Q!:!P V D O H M J ` H J X M T S < W J M N [ T G F J T H ; K N L d J B T N _ S P A a T 7 J U Z U J 7 T a A P S _ N T P e Z E M Q Y M U G W [ = F M P ] q ] P M F = [ W G U M Y \ \ U Y U N O S H Q K B \ A R S X M Y W R M K b [ Q L 9 X S H F N J T ? H k _!M!P!C!P"S"Q"Q#_#^#S$R$S%N%K%R&I&D&U'R'Y'L'R'E(R(E(M(M(U(P(O(H(W(_(F(V(E(E(T(Y(A(L(F(K(L(N(L(T(B(B(Q(`(J(O(C'I'I'J'Z'E&Q&T&Y%d%R%]$M$X#M#U#?"Q"L"^!H!X!Z!F @ K I F Q < V W Q X N Q X Q J F N a Y H K O D R < W N U V O Q _ J E K L H B Z R Y Q J W J Q Y R Z B H L K E J X S _ G A X C P b O X K L ` X _ H T H _ X ` L K X O b P C _ J H T R B I J ` K T C 4 E H < N 7 N J _ ] N P ] W J J @ V X G P Y < C P I D!U![!W!]"P"K"O#@#G#I$P$?%B%J%X&B&X&8'N'B'>'I'S(I(\(P(m(P(M(1(A(L(I(V(B(R(E(T(\(N(O(Z(>(@(S(U(9(?(P(Z(_(G(B(S'L'C'O'L'L&N&U&C%O%L%I$L$M#Y#^#>"H"A"H!B!O!?![ [ C L P Z ^ > W B T G ^ Q W L T 9 T f F G F H K Q R Z @ I C Q L P P M @ < S N D U < Y C Y < U D N S < @ M P P H R O T E ^ [ [ K T D I T W 5 = X a X = 5 W T I D T K [ [ [ 7 X X \ Y M W O L T H > H P L V a [ 9 2 C Q P O G F ? S U N [ Z H V S P T V!S!S!J!;"I"V"3#I#F#e$Q$V%N%Q%U&R&X&d'?'L'N'K'G(K(T(D(Y(`(S(S(_(O(O(\(C([(D(G(@(A(N(Q(Q(G(?(P(A(O(8(J(A(W(Q(['C'U'R'L'R&W&[&D%L%S%_$O$J#T#T#W"K"B"d!?!N!a!Q W X Q O F B [ L I L 9 \ E U 7 Q W J g I V G W _ A T K O B R J W = P N R \ R D Z Y b H O G P H H F _ ` S ^ S [ V S L X P b R D J J Z Z G E Q : M ^ M : Q E G Z Z J J D R L A C P < M = V R J Q X I S U J [ = O P X U ` P _ @ H A L > V G P P J F R V X!M!U!X!E":"J"U#I#C#O$\$:%L%>%J&_&V&['F'M'R'L'E(A(=(K(M(Z(A(L(c(A(J(_(K(O(Q(C(D(@(M(C(@(I(N(I(M(R(U(d(O(P(S(O'?'X'='D'U&E&N&P%Z%P%`$H$^#P#R#Y"Y"R"I!P!N!E!W D J Y F J Y P G S G Z G I G \ U I Q M N \ B J ] M M P H W R ] P G K P \ H K K Z V ? O G T R = _ U : T U S J ; J I < R K W Z Y P F Q N I N ; X D @ D X ; N I N Q F P Y Z C L N c X L A T J F M V M R X S O S g ; W _ B L P K R Q G @ I O I A X H C > D!E!Q!_!Z"E"d"C#X#Q#T$J$C%@%C%J&B&D&i'M'M'W'X'U(I(L(B(L(M(A(L(J(Y(N(I(](W(Q(O(_(U(8(T(X(`(G(K(Y(N(5(U(P(I(O(M'X'L'T'K'Z&N&I&D%V%N%K$L$Q#]#Y#L"L"S";!I!_![!S D J e G T B W [ V ] O R Y N J Q Y ^ _ V _ H I P O ? R K X ] [ Z [ ? M _ P J G L B Q N [ D < O N Z Q Y ? ] ^ V V Z P N O E > Y T K D U U M V R \ I \ R V M U U D K T Y > N F E C M B [ M G T B ] U R O F S R V > H F c d K O M E N S W ^ W Q B \ X M P!L!N!N!["J"c"I#D#J#V$N$E%Q%A%B&I&[&D'W'O'Q'Q'Y(J(\(P(N(O(\(W(D(W(V(<(G(V(b(J(Z(T(R(K(W(R(K(H(h(N(F(T(L(G(Y(N'H'U'N'G'O&N&Z&L%K%W%X$J$L#V#R#T"J"_"C!\!L!H!Z T V M _ d E V J F Q H @ U U E P M _ T I = D A Q W [ K T P C @ S H Y Q T K V H K X O K f O 5 Z M S K P _ ] [ R T U E S K Y Y Q T 8 D T K S N E K = K E N S K T D 8 T Q Y S ; @ A ^ I E X T F P \ H Y X S L P L J L D R ` M E H F M S K X > ] \ @ 1 C W!_!F![!B">"I"b#J#H#I$A$R%L%U%W&K&G&L'['P'T'['U(S(X(V(](X(L(Z(X(U(H(?(D(;(W([(W(P(J(P(P(M(P(X(Z(H(R([(P(T(F(Q'Y'W'H'C'\&G&N&F%]%e%X$6$U#R#X#="P"W"_!B!c!Z!Q ; _ O I L J [ S K O X ` A N A S G c k R G T P \ R W G ] ? C T B A Y K T O \ I \ O A > A H < D _ ] I T U G G U V ] 9 S P J Q G U ` M C Z W O D [ ? [ D O W Z C M ` U G Q ? U F C Q ] R [ R H Z N Q c V W H Q ` : d @ ^ M g R J _ O M @ R G H U Z L J G!Q!`!F!^"U"X"I#H#C#C$J$Q%[%G%_&U&M&I'J'Y'E'M'K(:(a(K(I(K(G(W(S(G(W(U(T(B(S(:(W(G(N(W(J(L(9(\(R(Z(Q(c(:(W(P(M'H'L'>'H'[&K&L&P%D%O%\$B$O#;#U#M"R"V"@!G!^!=!O B L H J H T d Q D P e G N @ N M C K E a J R @ G 5 S J I C K > H > S T K R Z O S D 8 R P Z i T G B O P N R S C ^ G P ^ O Z Y Y L Y A R ^ F C Y C V ] U M R E _ a N L W U K I R R R M U S O K K B K X O W P A N I G N Q M I B O D Y W @ N O F N W S U K!Q!L!N!J"R"S"\#d#e#X$K$T%a%N%C&]&E&]'['G'S'7'V(R(G(T(1(L([([(J(G(T(R(?(\(e(I(L(G(d(V(J(M(Q(V(^(N(P(d(U(O(S(O'Q'S'T'J'O&O&O&Y%P%b%Y$^$D#H#[#W"L"F"F!>!<!M!T 9 S Y K [ 1 R R 6 G V R ` B : N 3 H O I c A A c [ [ e D W Q G F N K U P G N O R C J : H G O J J H M R S G E _ C \ T W D Q D P \ S C U K e K : G B ` Q J S S K L C N F J U e Z J L K [ R [ a P T S ^ a B N R W 6 S \ K R G C [ P J U K W \ Q \ 7 W A 8!O!X!M!<":"@"d#R#U#]$O$I%W%I%Q&T&^&Z'Z'Y'P'H'W(K(L(Y(O(V(M(D(K(R(M(\(?(V(T(Q(W(B(C(I(F(W(L(B(m(J(R(M(V(N(I(A'H'?'\'e'E&O&@&C%S%i%Z$Q$O#H#@#U"H"I"P!R!B!U!O F > 8 E C E W K _ M M I S ] T V \ N K P L H M A P P S U O R \ N Z V Q S O B @ T V Y S Q ` O 8 @ P Y P @ B N B T > I T P B D L 7 W ] = i I H a _ Y T T N D > D ; X Y R U C B P X 7 I N L H D M d T D B K Q M Q B ^ N S Q S d K G T F U C A I \ > L [ ?!N!T!N!="N"Y"K#Y#Q#J$F$D%G%M%O&T&C&['C'W'Z'N'T(F(A(@(L(A(J(F(J(D(U(M(G(V(L(](S(K(R(L(C(F(](K(S(B(;(X([(8(I(M'L'\'I'M'L&K&N&U%L%T%N$U$Y#Q#F#U"P"U"b!]!\!M!\ N e Q I M G d f F Z G V R B M D R F K P O 3 S I g L @ P X L @ K P N M B Q G M P H M P N U X @ 7 @ ; Q Y J E C J \ e 8 E R ] H S F F C P 6 J S P P H C I = U I \ W N U O K [ X N N T Y N @ J Q E Q @ Y F G W H I Y E X O N D = R < X H > F ] U L ^ 9 I!S!J!J!J"F"L"Y#Q#J#Z$T$U%T%L%T&L&@&a'K'H'J'C'?(V(F(G(X(R(M(^(M(b(I(c(H(V(W(Q(K(M(O(b(K(U(V(R(M(M(E(U(](V(C(D'V'P'?'4'O&V&L&L%W%K%M$G$]#I#S#N"]"P"N!L!Q!e!I ^ S < _ Y W < A M K O H h X : K f : U U N G E X M ? 1 @ H ^ U S F M U Q = O V L R E Y ` @ P R D C K W Y W K C D R P @ ` Y E R E M U D E ? W T U D P T U J R V N O 4 C R E _ M 8 S G U Q S R K S H J e R F E Z I S J V \ \ O M M T L 8 P L R V P Q I W!5!\!h!I"K"C"Y#K#U#Q$^$H%Y%H%N&H&L&F'\'A'F'e'A(Y(M(@(G(U(K(g(D(B(;(T(`(S(M(\(R([(M(K(Q(N(M(F(m(O(N(G(S(U(@(\'I'N'Z'V'Q&J&<&S%T%V%X$I$D#X#T#W"]"F"H!I!J!L!Z O _ I T M O X H D Z M Z Q U K M W S \ Y ? U V Q P J U U M Y R [ ^ X K M O Q G S K R O K ^ R R E C N O N O N C E R R ^ K O R K V P W ^ N J T R O V \ _ a = S D < M Z _ ; R b l ? S T ` H T V G Y G H P Y X O g Q J ^ 1 g H I S P M F K L K E @ i S A V!H!F!_!M"W"b"E#=#Y#B$P$M%;%^%e&L&Q&R'b']'R'R'I(H(Y(W(B(V(V(J(`(N(V(O(6(Q(J(H(P(Y([(C(<(N(U(A(Q(W(V(W(L(](I(I'd'K'B'Y'_&Y&Q&M%Y%I%I$S$X#[#S#K"G"Y"V!O!B!K!P R C I N F X G [ C D G R M N I L Y C C H N P d K _ X M P S T U L G J Y \ W G K E U Q [ e Q I ` R U E F I F E U R ` I Q e [ Q U M F I X N H R A L K T G I J [ H T R H d \ b W D ` L S b B Q I J N K G Y [ P N R ^ X ? O [ W N X V ] [ W ^ L b V E L \ V!\!M!G!3"["J"L#>#O#\$1$S%H%P%J&S&G&M'N'J'S'E'O(I(N(k(\(W(A(G(O(C(@(b(P(K(L(?(?(9(J(S(X(\(F(N(K(D(C(N(Q(=(J(N'L'<'>'Y'H&P&U&F%Q%H%I$Y$N#G#Q#K"d"h"W!L!c!K!C L c S C J J X U Z T @ J M S > Q N Q 4 C i R G U U R W P \ Q X H O J U \ U Q V ] P B F T m H ` J H K ? D ? K H J ` H m T F B P X Z O I R T ? J K J F I _ G Y R X R S N N H V X O Q E O S N I U F 9 T D U ] T R d Q E ; S F > a C Q N T D R S V X I L U!U!M!P!I"T"T":#E#N#F$C$M%I%H%h&V&R&D'K'L'<'X'N(P(S([(X(d(\([(X(U(I(F(O(W(B(U(O([(D(<(B(f(`(I(<(G(P(O(J(B(R(?'G'O'D'='F&O&O&S%U%m%J$T$M#O#U#T"W"V"D!S!T!V!L R H T C L E T N T Z I I J C S N K I \ H X L F @ K L M : K L G Q U 3 _ K C @ J ] I K N U b _ T E I T M b M T I E T _ b U N K I K I ? U P = O N J Y O C D M d E D Z Q X S [ Q Q X P O A J F N M X O U ^ H B F K F D U P a R Y [ D Z \ H : B O b N N W S!O!M!L!F"N"X"K#W#S#P$f$J%C%U%P&O&;&R'R'C'S'W'@(A(M(P(M(;(d(P(Z(M(R(L(H(l(Y(E([(G(>(I(T(K(T(Q(N(G(L(Y(L(W(Y(c'R'S'B'X'E&K&5&X%S%M%F$L$P#T#\#T"P"Q"B!W!W!=!H 6 V B X X [ Y K K I [ S X B J O X W P R M ? T D O L ] O P S f 3 M K L S L P H K ` H S U U M A N U D d A d D U N A M U U S H ` Z Y U ] U S ? C J ; R N 7 M d M R G R ] L B W R V a H R X J 2 U Z X ; \ ] ` L A W I M J U S X S T B C \ O O T J [ U 3 Y!I!G!Q!O"L"H"B#T#I#Q$U$K%Y%E%>&f&[&]'G'S'\'O'M(T(S(F(Q(^(:(K(:([(P(L(N(](H(J(N(M(P(A(M(X(U(V(E(L(K(M(M(G(R(F'X'H'H'?'V&D&M&\%R%X%F$N$Z#J#[#:"P"Z"K!H!P!A!A M F D N N G a T R ? @ J c @ T J Q G I Z W E R S F G _ G > B S ^ N D Q D F \ O U N J M M R W B L Z L N T N L Z L B W R M M J N Q \ B Q V E C E T W L I T J G M U D m D R b H R R N W O Q V O Y O U R S W W Q A P W \ 7 \ 1 Y F Q K A X K T 9 [ > F X <!S!V!F!E"G"?"G#Z#K#A$^$\%Z%P%\&N&E&R'J'C'@'K'V([(Y(I(O(M(R(J(J(I(N([(3(V(C(e(;(Q(H(J(J(H(T(S(>(I(I(E(I(I(_(R'P'V'O'S'R&J&O&R%[%Y%J$M$R#[#I#c"O"U"C!]!T!i!W I S C I O _ Q N G Q M B ] I Y P ? S a M ? X M N P O O Q V V = R O Z B 9 D W K J N @ N [ Q < V P M X j ^ j X M P V < Q [ N @ N a L L Q W H M [ F E G L Z \ D f f P U \ I b J O M V @ T O _ ` V R H U Z I X H O C = T @ K E N A G P F E M P _ _ H > O F!\!Q!R!V"Q"E";#`#S#I$P$M%P%X%E&D&V&L'?'F'D'V'Q(W(M(L(V(V(S(@(P(N(G(O(=(G(K(O(S(R(T(F(X(O(g(?(D(O(K(V(R(N(P(S'E'L'L'E'U&I&M&E%J%[%M$O$K#]#Y#W"_"`"E!Y!X!T!M C N N ` [ V V I J O U L C S U ^ M _ ] [ K 1 D 7 D P ` V T P U T = M K g M C L U \ 9 f P V F F Z v ~! !f!  ~ v Z F F V P f 9 \ Y Q f X f < S J U Y W T : _ V \ R P I H h A G X [ ` L G J K H T R H Y Y J Z Z N N Y V Y E _ Y T Z e [ P W e _ K O ^ B E!Q!T!R!V"V"E"E#O#U#N$M$K%S%J%Z&M&P&F'X'Q'K'J'9(W(L(P(R(W(Q(R(M(V(T(](I(W(P(I(V(N(\(?(`(M(](X(O(K(S(X(U(E(R(Z'T'I'?'['V&M&F&H%1%I%^$Q$O#P#F#V"?"P"K!Y![!]!G X J L < \ O F P E L L L S a B I S V f O Q L E T M N O > C F P M P @ _ L _ N N E E @ 8 M U G U T ~" $j& $j"  ~ T U G U M 8 @ E U j O 4 I C ; L C X Z S M A g E U 9 U E g A M S Z X C L ; M f M C Y ] Q M W N L P I N K Q T E Y Q S @ ^ I X D T B M ` b!T!J!H!H"S"4"S#^#R#A$P$F%[%N%L&Q&I&E'M'T'@'='E(Y(7(W(U(C(d(I(C(Y(T(E(I(O(V(T(K(V(N(](I(U(W([(P(P(S(M(H(J(Z(='J'3'L'd'O&c&V&D%=%U%T$M$W#Y#F#R"1"O"F!L!E!L!] > U C F V X V X = C ^ Z G K l S O [ J O R Q D J Y _ R Q _ Z \ K U V R T J G 3 Q [ R f J [ T [ g!.$g*~.~*~$g!. g [ T [ J f R [ \ P C P Q P K Y S N M M C D Z O ^ [ ^ O Z D C M M N S Y K P R O G J U T : N L M m [ S [ I I E H U R W R X P Y D Q O H O!R!J!C!`"I"W"D#R#D#K$O$L%S%N%@&W&W&S'Y'T'L'R'G(Y(H(C(G(J(P(c(A(G(W(D(<(F(T(V(H(W(Z(T(S(K(S(P(U(W(X(I(Y(`(B(H'W'V'V'P'V&F&L&L%H%H%O$J$V#<#Y#m"X"M"B!N!E!F!N ^ _ ? R N F ^ 8 U T F D R M ^ Y O F Z Y O [ H Q X K Q Q N D L \ K X R S G M F Q O H W L W @ Z w!~& .~4 .~& !~ w Z @ W L W H O _ T B Q [ F L Q I ] S S > H Q S D O D S Q H > S S ] I Q L T ; O I E U L L A O K M P G B Z P P N O > C U ] J Q L a L X G!?!H!T!T"I"@"9#B#?#Y$P$_%Y%F%B&X&Q&I'X'S'?'K'\(B(Q(T(V(T(M(T(?(F(M(M(O(E(6(I(W(U(@(I(I(J(E(I(R(W(@(J(I(J(R(Q'T'V'G']'\&I&<&G%N%C%L$M$H#V#Y#L"X"E"J!L!O!V!H b b L E D ] L ^ W L X I M L a \ M Z Q M Z P 9 X P R E a L ` M Z C M _ S W I Z 6 [ R f J [ T [ g!.$g*~.~*~$g!. g [ T [ J f R [ S L P H 9 \ S ` Y F V K P Z R ] ` C ` ] R Z P K V F Y ` S Z D [ A Q Z [ Q Y N N S S E R J M ] W P J X B M Y Z g N J Q `![!I!D!R"A"P"M#U#R#<$J$U%T%V%e&G&U&Z'R'['N'[':(N(N(Q(R(F(P(I(I(T(W(W(@(W(Y(O(F(L(U(Q(H([(T(O(T(V(K(F(T(U(J(S'T'J'U'N'J&_&T&d%Y%9%F$T$^#V#X#S"R"G"Z!D!Q!J!U F K W [ H H Y Q Q _ \ J R O J L V V O Y T d P H U R Q P T N T < U W Y L P ^ A M E @ 8 M U G U T ~" $j& $j"  ~ T U G U M 8 @ E = P P ? W G W U X C K U \ c I a _ < _ a I c \ U K C X U W O S 5 M : h Y R ^ N > O R f N F U A D N c ^ R T T R R Y X P Q!K!I!T!T"B"b"N#N#F#M$K$H%b%D%S&F&b&K'['Y'I'T'](P(M(G(@(U(U(U(K(K(Z(B(@(N(N(H(K(O(S(J(b(P(X(`(@(O(R(P(D(Z(I(K'E'Y'X'>'O&A&C&\%^%7%D$T$O#L#T#K"U"["U!E!F!P!N ? H J Q : T H Q R < S N S W d L U T A C ] T M N L M R D N T X H G @ M M N M < G \ 9 f P V F F Z v ~! !f!  ~ v Z F F V P f 9 \ Q J R F _ X N ^ M X S G V D b R J H J R b D V G S X M ^ N ] L U F L C M U R T D X Q V J G M c U ; S Y N L = E R A Z V K!D!S!B!W"L"D"T#O#V#R$G$L%K%O%V&M&L&c'X'T'D'Y'D(P(P(O(Z(M(W(R(C(`(?(Q(X(9(U(T(k(>(J(C(V(J(O(T(S(W(@(@(W(U(B(O'O'^'E'I'P&H&Q&N%C%G%T$O$D#a#Z#K"P"L";!^!G!N!K [ ] N V L O T B @ Q ` ; ` b I A ? M G G @ H G Y < O \ 6 7 U Q S S ? R ` U D _ H N @ N [ Q < V P M X j ^ j X M P V < Q [ N @ N W [ [ S U T [ @ S D C T W Q X G Q Z Q G X Q W T C D S @ [ X a L B I U O M C O U I B @ T B W ] Z P O W X S B M T T R 6 D!_!E!Z!Q"K"`"X#I#K#>$M$1%N%O%N&^&<&A'F'X'Q'^'Z(T(K(P(N(X(S(J(L(V(N(b(M(O(=(V(R(K(W(K(G(V(W(](P(:(P(W(K(Q(K(M'_'Q'Y'N'K&O&I&A%E%A%I$Y$\#P#S#G"M"G">!K!b!K!F F I X U Q K V f Q P J Z M J ] ] N _ C Y S V X G V R f N V W E P \ M P J [ J Z G N J M M R W B L Z L N T N L Z L B W R M M J N @ Y B O Q Y O M D B Z L [ J ^ R k m k R ^ J [ L Z B D M O @ e G L @ c J ] P d U ^ X g Q V J X @ K S D M J B a O D Z 5 L!U!_!R!H"G"O"O#C#=#a$e$Q%=%C%W&W&=&C'M'K'P'G'Q(N(O(Y(`(B(T(J(O(f(W(P(M(S(a(Q(P(G(P(G(F(S(C(P(C(H(D(D(F(Z(?(E'['U'N'F'D&U&T&W%R%L%W$R$?#P#X#S"Y"M"[!M!R!\!M P < N _ a Q V H M Q J T E M U _ V Z ^ : P N J B M [ P 8 K G O ] K Z K M K G b T ` H S U U M A N U D d A d D U N A M U U S H ` V U Q K P U M a b P S B E M O ~! !/!  ~ O M E B S P b a M M W X D U E X F R M S ] ? K S < \ O > S E P O [ f ] H F Y b N!Y!R!P!X"H"R"M#S#K#R$V$`%K%L%N&M&T&F'J'I'T'U'G(F(7(H(T(M(7(M(Q(C(P(U(J(I(N(O(O(U(R(@(F(B(Z(F(S(T(K(C(R(W(A(['S'M'N'K'S&H&S&M%G%W%W$H$G#\#O#H"J"B"K!Q!T!I!M X D K L E B R U O W P T A \ T V T R Z M J a D Z Q N M B ; \ O a N I O 5 S O f W I K N U b _ T E I T M b M T I E T _ b U N K I T \ P W \ F B H Y Z T D M S ~!~#~$~#~!~ ~ S M D T Z Y H B W G N \ R Q B D H S K P X N e H I J O W > J Y E I @ S [ H V a!]!=!\!P"Y"<"O#K#H#H$^$U%C%P%@&W&A&O'R'X'<'S'N(](E(F(M(P([(M(Q(J(S(I(N(1(W(O(K(N(H(=(K(U(O(a(R(`(L(](Y(G(b(Z'I'@'G'B'N&O&5&T%9%U%O$V$;#?#R#="F"F"R!U!Y!S!J A = 6 I Y T O K V S D P Q F U N = W ] _ N [ 7 K c = N G A P Q H R M U S T Q S K P B F T m H ` J H K ? D ? K H J ` H m T F B P D ? S L = V [ S : G R @ Y Z! #~(~+~(~#~!  Z Y @ R G : S [ K O D Y X d K A M T N b Y T ^ \ \ M Q W G f i O c b E c Q I >!A!N!F!X"b"E"M#M#L#T$`$F%Q%P%_&U&M&O'Q'E'?'F'I(C(](U(c(S(D(S(O(P(K(G(V(N(A(?(Q(E(W(U(A(A(J(W(B(N(Q(I(Z(S(Y(I'U'['G'T'I&E&I&K%H%J%F$T$C#L#P#U"S"4"Y!D!C!Q!W M A b H \ > ] Z H \ S > D U O J J L I M N B J H @ V ] V T ; C F F N N M W C Q O U Q [ e Q I ` R U E F I F E U R ` I Q e [ Q U U E N R c ; @ N _ I S M i f!?$~+~0 +~$~!? f i M S I _ N @ L T b I K H U W U H T W Q J H A G W M W @ ; O R B K S T j H S!M!T!^!I"`"G"^#B#K#R$B$K%]%J%T&A&M&J'U'S'H'>'K(L(V(?(](P(Q(H(I(Y(K(L(O(K(U(`(?(L(G(L(R(`(M(^(I(Q(L(](I(H(H(Z'U'A'D'T'H&R&C&?%M%E%F$O$L#E#N#P"L"L"U!O!G!S!P B M A B R V D T K Y O @ a ; U \ L Y D U K d ? X Q R G G L S L O ? W N R R [ @ R K R O K ^ R R E C N O N O N C E R R ^ K O R K ? U S O R I [ S : G R @ Y Z! #~(~+~(~#~!  Z Y @ R G : S [ B O S ` b R M V Z W J _ _ [ > J T = Y T L C ^ T ? N R U W G V!M!A!Q!R"K"R"Z#H#K#U$K$<%9%P%>&C&]&H'R'G'T'`'X(S(I(\(Y(U(C(R(K(O(F(C(_(R(U(T(_(Z(T(X([(W(L(;(R(P(J(G(K(V(K(I'Q'U'I'B'R&N&Z&A%T%@%J$Y$O#F#X#e"K"Q"V!P!E!C!N K _ S U W V \ U T P R H N U I G N ^ \ E X c N 8 E ^ f N N R L T J ? V X = O S K R E Y ` @ P R D C K W Y W K C D R P @ ` Y E R S a ` I O S B H Y Z T D M S ~!~#~$~#~!~ ~ S M D T Z Y H B F _ I Q V Z Q V N V U [ M V U K @ ^ R Z M Y I H K U S [ [ I P!A!S!X!M"C"T">#W#R#X$K$M%P%R%C&O&K&C'J'C'I'<'Z(P(Q(b(U(P(S(G(I(Q(>(W(N(R(`(I(@(S(`(Z(U(B(d(9(W(W(V(V(J(V(V(L']'3':'V'C&E&H&>%H%^%^$^$X#S#P#F"\"O"=!F!P!c!D H [ K S ] O R J U D = J Y F X M A S M A L h H _ N ; R I Q X O L Y P H ; P X M H S _ E U Q W H [ J I P Y F N H N 7 7 N G W R [ K Y I V D E M a b P S B E M O ~! !/!  ~ O M E B S P b a M e ? K L L B P ` K I X U N P a O Q K D I O W U N K ^ P F N T Q!O!B!Z!Q"Z"G"P#R#;#U$<$V%W%W%C&T&U&T'G'S'M'^'V(Q(L(T(M(O(L(:(W(_(?(Q(g(L([(@(=(K(4(M(J(U(J(I(Q(Z(X(D(Y(B(R(I'T'c'U'Q'Q&`&M&S%F%@%O$F$H#J#P#T"L"W"S!M!\!R!M L < Z O N R D L > T L R X X C E R U V Z W P D A L R ^ [ I Y Y R X U G ? K J ^ T U G J X T D Z X U 8 G > = ^ E Y N O [ Z S G M W F Q C = \ O M D B Z L [ J ^ R k m k R ^ J [ L Z B D M O N X a S R P N Q e V > W O V I L V ^ C I L ^ ] J N O a < d 3 F!F!K!_!\"E"F"T#S#P#S$M$;%L%Q%e&H&^&]'a'K'V'S'A(M(G(R(M(c(I(S(M(G(F(\(N(W(L(J(Q(P(X(U(I(H([(W(G(7(e(U(M(K(E(X'N'N'S'J'P&<&@&\%Q%l%J$Y$F#L#E#K":"V"T!T!C!J!G X V E \ R H d N L Z A \ Z A W c K U Z Y ^ R K E S H Q O S 2 A K D M D E S T P Q H L R N Z J F P N R U D 9 C S X V O T U J O I L F ] L X Q [ @ S D C T W Q X G Q Z Q G X Q W T C D S @ [ H I X _ Z X E L C J T P Q Z T S U O T I R O H M R C P ` G L M!Z!;!A!R"O"K"V#?#K#a$W$B%S%W%Z&?&Q&\'\'F'7'R'Q(:(b(M(N(E(O(Y(Q(V(H(6(L(I(I(_(S(P(M(L(S(G(>(J(I(Q(A(R(X(A(P(I'W'B'Q'K'I&W&;&a%O%U%M$C$]#Q#N#U"V"G"]!J!N!K!B @ R Q H U W ^ F S N T D O T M E L T D L [ O N Q [ J Y X H V A T R P ` \ H : K ^ U X O U L G \ V P Y K E T ? F W B R X ] d E O Q H L F L ] N ^ M X S G V D b R J H J R b D V G S X M ^ N P L G D \ K V T \ P T \ S T J Q M ? X O Y A A G h O L D X X c!X!U!@!N"P"Q"J#P#N#O$G$G%Y%Q%O&M&X&L'O'X'U'?'D(V(I(Y([(U(M(^(F(R(J(Q(K(J(>(_(O(N(R(G(W(K(_(K(E(F(O(E(F(=(G(\'G'_'H'F'N&Y&B&Z%[%Y%m$I$K#Z#;#:"T"N"[!E!N!O!K D i P ; P P R [ Q K W Q M U N T > T C A T X @ @ Q X G G S ` ^ > E K P G J E U : Z B O W U J E K Y M G R V X b ; O A c ] S T ] T X K F D < W U X C K U \ c I a _ < _ a I c \ U K C X U W ? K J O 4 R _ U ^ K = G P N U e E W H P R Q a Z X E S K C P A!Q!E!O!`"_"G"C#U#[#k$P$R%Z%K%C&H&\&O'S'['G'F'\(W(D(T(O([(J(T(C(H(](O(G(N(L(A(Q(Q(K(E(E(P(@(I(X([([(R(;(L(Z(B'W'R'W'A'E&`&J&N%S%V%V$V$X#Y#K#T"T"Q"R!L!I!d!E V N S [ G > N B Y A B ? N S W T f L I Q U 6 Q S H R [ V B L N J V V G \ L O S S S U ] W Z Z c F W E : L K Y b G P X T Q T W R ? ; J E P c S ` Y F V K P Z R ] ` C ` ] R Z P K V F Y ` S N F T P G K U \ F c L O [ C E S K O P B W W M O L D > G P E X!<!Q!N!W"N"K"S#Y#V#\$e$C%R%P%H&U&J&C'M'<'@'S'K(C(H(=(U(O(L(S(T(W(C(L(@(O(P(P(@(I(H(H(R(P(S(Q(P(F(D(A(P(B(O(M'M'R'L'X'O&D&O&B%U%^%O$M$N#\#O#V"O"G"e!T!?!\!= Q L N O I L @ S U V I 9 R U I N h K O = J O V P ` J O b K Q W T U N G M O Y I N @ D I K P K R R Z L E N = V ^ O L V U R Y U T \ R c U @ V L Q I ] S S > H Q S D O D S Q H > S S ] I Q L K K Q N D X O P U R E G E L P Q L V I S V L D Z T T T H f I M!L!W!L!a"J"P"R#O#X#W$C$S%M%Q%F&O&U&J']'M'K'>'M(K(O(I(I(](R(Y(B(A(N(T(F(L(L(\(Q(\(D(V(P(\(A(7(;(X(K(N(P(M(U(T'G'I'a'R'U&T&E&R%D%L%U$F$Q#X#S#U"B"T"M!M!O!J!B A R L L F W J N Z D L L \ @ J 3 ; O T @ S G U P A b U S W V P D K T I J R j I _ O B O J _ H J L @ I K H 9 X J H J N S T R E M M M 6 W U I K Y S N M M C D Z O ^ [ ^ O Z D C M M N S Y K R [ ] V J R V \ > 6 G a K R V L F Z K J F @ V M P W I P C W ?!O!Q!D!Y"Y"Q"G#F#<#L$@$<%_%V%K&O&S&F'['Z'U'R'H(S(M(V(U(>(O(O(J(Q(U(X(\(Z(O(Q(I(J(K(X(D([(J(T([(D([(\(T(H(O(N'E'K'X'['V&P&V&M%]%H%[$V$P#J#N#["L"["T!U!L!J!E [ ? W \ S ? J < @ Z L L X U Q X V 1 Q E T T O T V O @ G U N I U K @ Q ? I K N > Z I T ] K V B ] P E U K Y U K Q ^ P G N S X M @ T H B Q F ; L C X Z S M A g E U 9 U E g A M S Z X C L ; @ P C P P S B K K O L O R Q Q J @ P M W V L B H X > Q Y P Y F!F!\!@!I"B"D"[#T#V#a$P$S%`%I%M&c&K&H'A'R'1'_'E(Z(I(V(L(F(C(e(?(L(L(@(K(R(P(P(J(L(@(V(O(\(L(W(I(K(V(T(E(Z(O(L'X'O'W'@'[&T&O&D%G%d%>$P$@#G#V#@"Q"R"P!E!R!G!S N X > R L Q [ W d K O A \ O X E Q O W Z F _ U 9 T > [ ? T S M > ? Z I D Q R P P S X 1 F R M Q C a K K T R P E M W ` ^ K T X T D @ H J D > E Z V O C S O 7 R E K O O T : P W P Y ^ P N \ B V 1 Q P E f E H O R B G S D R V F U K Q U J M [ W M N V Q J!S!W!F!H"C"R"T#:#A#H$L$J%F%P%I&P&K&W'Y'X'R'N'Y(S(O(T(O(4(X(K(_(Z(\(W(^(Q(Q(V(L(M(N(H(T(I(Q(F(P(F([(C(S(?(K(R'C'['P'M'S&E&A&E%V%P%R$C$P#X#P#O"I"M"G!N!1!M!J N S X e D I V M K G S T R > ] F M R V \ l P b W @ I W M ^ P a D K G F C Z D M E H C ? W G _ M R K R Q N V Q S V _ F L E F I c T _ M = L M P L 7 M F L S G _ T V P M L M N R O A T J ] G ^ M X K D N K O G a [ K [ W M U I D 1 c M B G Y ^ ] 2 M Y K D!E!C!G!f"R"\"@#P#M#[$U$?%T%V%I&L&Q&F'L'S'>'K'H(b(T(X(O(`(U(B(\(Z(J(@(E(Z(_(J(I(B(C(J(U(C(Q(K(S(E(>(M(^(L(Z(c'O'W'S'>'E&G&[&L%Q%X%P$U$f#>#Q#B"X"I"P!Y!>!`!C O A T I M ? U N L I X N L U M C X L E M Q L Z U H W N _ : \ T J D R Y O M V K W G N 9 [ K D F K ^ S = ^ 9 d < E B N Y \ T I G L N ? ] K P T [ _ G ? 9 Z L N K E d \ ? b L M \ Z X D A W c H F b @ K S \ M K Y R G F O H Q P R : B K V N a B M 8 H M J!N!J!S!V"P"G"W#O#U#M$]$M%?%K%S&K&T&O'P'L'?'['M(b(X(M(F(A(K(<(9(C(A(E(@(F(A(J([(Z(N(Z(O(D(D(R(Z(Q(W(K(T(F(`(O'?'M'O'@'W&W&K&R%B%K%`$S$D#E#M#L"M"O"=!E!P!?!L 5 R Y X > R Q M I Q I [ I E \ T P S B C S U H R X B Z ; V U W [ \ K N Z \ \ H [ d Y ? Q G ? M R F P V \ N [ N K \ N S E U S ] b ^ U I U g I K Q P ^ k D L T M @ X @ I E J O [ M L Q G N [ ] W C a = A ? ` R I P : O ] T H U S 4 S G P Q Z ; ` E R U F!H!Q!M!P"7"D"I#O#\#H$A$[%\%H%D&S&O&U'X'H'E'H'R(V(G(U(:(\(J(P(O(F(6(D(M(O(`(E(Z(E(J([(X(Q(O(P(?(O(H(J(L(S(V(M'Y'X'B'M'@&C&I&D%P%X%@$\$N#S#K#M">">"L!Z!V!N!H D U M ] P H O Q W Y K L = C [ g R S S T A G B G W X @ B M L V > S U ` R N O E \ Y W R Y V J [ : K K P Q Z [ F _ F E S T I A Q G Q V F M L = ] U T e ^ Q J N g G O B R G @ Q I T W A ] @ L = Q H V ` O G U P G ; U N R M U X D S L _ K U V a U H A N 7![!Y!W!H"A"R"A#J#P#I$W$<%J%U%R&P&S&A'P'Q'X'B'@(T(W(M(1(b(J(\(J(W(M(F(b(G(O(Q(G(H(B(T(L(U(P([(N(E(L(K(G([(D(['F'A'@'N'b&M&Q&M%Z%I%Z$W$I#V#S#U"W"H"F!W!R!F!c V Q ` P L O d I \ P \ R N F ] N ^ I M X 3 Q Y B W Z M K a