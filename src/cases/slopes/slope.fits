SIMPLE  =                    T                                                  BITPIX  =                   16                                                  NAXIS   =                    2                                                  NAXIS1  =                   96                                                  NAXIS2  =                   72                                                  EXPTIME =                   60                                                  DATE-OBS= '2027-01-06T21:01:05'                                                 END                                                                                                                                                                                                                                                                                                                                                                                                                                                                                                                                                                                                                                                                                                                                                                                                                                                                                                                                                                                                                                                                                                                                                                                                                                                                                                                                                                                                                                                                                                                                                                                                                                                                                                                                                                                                                                                                                                                                                                                                                                                                                                                                                                                                                                                                                                                                                                                                             \]PGDOE	A
QPTFON@TRgQN[QXKQYVPDS P!V"Q#Z$N%Q&V'D(K)J*c+N,V-U.L/?0Y1K2V3B4K5\6]7B8B9O:V;Q<R=E>U?Z@KAABGCWD>ENFEGNHMIOJ^KSL\MNNJOSP3QORQSCTTUIV6WMXEYJZM[\\P]O^S_=`[aDSDEKbVI	L
COIVALGHVPU[ZAT=NbMKQO O!G"Z#X$M%R&V'Y(S)V*L+D,J-Y.Y/P0I1R2`3]4H5O6@7D8Q9O:Y;\<W=\>J?D@TAjBSCCDQE]FEGWHII\JWKRLcMKNHObPFQeROSETOUPVQWMXZY8ZI[L\a];^L_D`HaUS]IR[XL	Z
FaQNRW`NKUF>WKZE2RQ_TR U!K"P#A$T%G&K'V(X)E*c+I,W-Y.Q/Q0a1X2S3=4H5[6Q7E8I9L:V;S<Y=K>S?D@PAQBMC@DTENFdG@HRI@JdKNLTM@NMOQPPQDRSSKTVUJVOWZX[YXZP[O\W]N^F_I`NaRfAT<CNQ	8
T\XZ]bMb]ZX\T8QNC<VJIZ C!I"O#Q$O%S&K'N(\)U*K+`,;-P.V/Y0P1K2U3M4T526S7G8X9V:V;K<S=e>j?M@GA@BXCHDSEKFdGQHTIQJdKKLSMHNXO@PGQMRjSeTHUUVOWQXIYGZL[M\L]S^T_T`TaFDWOLRTR	_
IR[QTILITQ[RI_RTRLUIH= D!Z"N#B$\%>&\'L(R)V*R+\,O-L.H/A0H1Y2W3]4j5V6T7B8M9e:T;N<R=Y>>?V@?ANBPCUD`EFFEGEHJIEJEKFL`MUNPONP?QVR>SYTMUPVFWEXRYIZL[[\M]\^O_^`Ta=[M;PLQ?	I
YLEJ\K@K\JELYI?QLPLYR@ A!P"J#T$W%O&>'C(U)D*Z+N,T-F.N/10M1U2F3G4N5P6G7V8?9Z:A;G<\=<>S?L@\A]B?CJDLEXFCGVHMIVJCKXLLMJN?O]P\QLRSS<TLUPV?WNXGYSZN[M\7]N^K_F`JaBQVU[PTK	T
M@SVULJLUVS@MTKTP[dSII @!V"P#I$K%K&Z'M(])G*I+J,J-N.Y/[0D1\2P3_4M5G6W7U8J9O:P;R<>=]>>?M@ZAPBUCUD<EQFIGUHWIUJIKQL<MUNUOPPZQMR>S]T=UCVRWOXUY<ZK[X\;]D^>_[`OaIPNXUIQT	R
SU;IRJJJRI;USRTQIUJIeX G!J"E#G$K%O&I'W(U)c*B+V,K-?.L/?0O1j2\3a4[5@6S7P8S9E:;;d<[=W>K?F@CAJBCCZDFELFUGRHYIRJUKLLFMZNCOJPCQFRKSWTKUWVTW7XKYMZI[F\_]N^W_B`:aJSHT9[XU	F
OSNAIETEIANSOFUX[9gCX: _!G"K#N$=%F&T'J(S)F*=+J,R-M.R/J0=1F2S3J4T5F6=7N8K9P:G;M<U=Q>W?`@aAGBJCADREAF^GNH]INJ^KALRMANJOGPaQ`RWSQTLU=VWWOXTY_ZQ[C\E]P^\_C`MaNVFRRXWT	T
T_TQLQJQLQT_TTTWXRV[_N F!K"\#;$R%I&J'R(^)]*I+_,P-U.P/_0I1]2^3R4J5I6R7;8\9K:W;O<?=U>P?B@DAPBUCXDJENFQGiH~IiJQKNLJMXNUOPPDQBRPSUTCUKVAWcXTYNZE[L\M]K^N_W`=aQZAM@_bP	V
GB@Im~~~mI@BGVPb_@NO^N g!C"Q#Q$O%O&a'K(S)H*K+Q,O-E.O/Q0K1H2S3K4a5O6O7Q8Q9W:H;[<X=Q>S?J@TAFB@CPD[E\F~HaJ JaJ~K\L[MPN@OFPTQJRSSQTWUHVQWOXJY\ZU[S\C]5^H_Z`MaOLTOXFMN	Z
KOc` 6 6 `cOKZNMFXWDVH I!B"L#\$W%K&R'F(A)H*K+M,:-K.:/M0K1H2A3F4R5K6W7\8L9J:L;@<W=N>V?G@VAGBBCND]E~HGLcOANcLGK~L]MNNBOGPVQGRVSNT\UHVFWXXWYHZQ[B\:]Z^D_V`ZaS^SRPTOM	K
YH` ~   ~ `HYKMOTP`OYS I!U"N#O$W%M&I'M(S)P*T+O,T-:.T/O0T1P2S3M4I5M6W7O8N9L:Q;D<D=b>6?N@bARBZCLDuFeKhTLZ VLOhLeLuMLNZORPbQNR6SbTYUPVDWCXZYIZN[P\X]4^[_G`KaUS8UNOSD	A
BLy  %J.D'J  yLBADSONLVCV _!N"K#Q$W%P&S'I(H)M*R+W,\-E.\/W0R1M2H3I4S5P6W7Q8K9P:T;U<U=U>I?R@VAXBXCEDsF~MAY `~[ QAL~LsMENXOXPVQRRISUT@U6VCW^XQY_ZH[Y\_]Y^R_Z`JaaCGOPO[Z	^
>A~ !-T9D/T! ~A>^Z[OPTTPE A!Q"R#N$a%`&B'G(T)F*T+S,`-b.`/S0T1F2T3G4B5`6a7N8R9L:E;T<\=b>6?N@bARBZCLDuFeKhTLZ VLOhLeLuMLNZORPbQNR6SbTUU=VIWGXXYIZ[[J\Y]I^C_U`MaT>ELNOSD	A
BLy  %J.D'J  yLBADSONTWTd R!S"N#Q$C%g&C'm(K)H*J+[,r-~.r/[0J1H2K3m4C5g6C7Q8N9V:M;Z<N=N>V?G@VAGBBCND]E~HGLcOANcLGK~L]MNNBOGPVQGRVSNTSURVKWLXNYVZg[X\B]e^N_H`PaNROOPTOM	K
YH` ~   ~ `HYKMOTPEEYL M!F"I#R$K%J&P'=(T)L*q, -~/R/~0 0q1L2T3=4P5J6K7R8I9\:Z;R<U=Q>S?J@TAFB@CPD[E\F~HaJ JaJ~K\L[MPN@OFPTQJRSSQT]UNVZWZX\YLZR[h\M]I^P_C`FaKLYDXFMN	Z
KOc` 6 6 `cOKZNMFXWFI[ H!K"O#M$H%P&E'I(G)W+ . 3M7 5M2 1 1W2G3I4E5P6H7M8O9U:Q;L<[=U>P?B@DAPBUCXDJENFQGiH~IiJQKNLJMXNUOPPDQBRPSUTSULVUW;XZY^ZQ[Q\M]X^F_I`SaATTO@_bP	V
GB@Im~~~mI@BGVPb_@KL_W X!G"Q#K$\%[&V'R(F)u+~2T>>F @>6T1~1u2F3R4V5[6\7K8Q9`:K;Y<;=Q>W?`@aAGBJCADREAF^GNH]INJ^KALRMANJOGPaQ`RWSQT;U>VQWVXTYHZG[T\f]V^O_N`SaRA^TRXWT	T
T_TQLQJQLQT_TTTWXRCERL K!J"L#J$E%B&>'A(4)~,L5 E O G 9 2L1~243A4>5B6E7J8L9Q:];U<P=W>K?F@CAJBCCZDFELFUGRHYIRJUKLLFMZNCOJPCQFRKSWTEUVV<WGXFYVZ\[8\P]_^O__`[aRAH^9[XU	F
OSNAIETEIANSOFUX[97DTY V!O"Q#K$\%[&V'R(F)u+~2T>>F @>6T1~1u2F3R4V5[6\7K8Q9G:P;P<T=]>>?M@ZAPBUCUD<EQFIGUHWIUJIKQL<MUNUOPPZQMR>S]TPUIVJWKXQYBZP[L\U]L^U_F`SaLZSYUIQT	R
SU;IRJJJRI;USRTQIUOQDP O!G"O#M$H%P&E'I(G)W+ . 3M7 5M2 1 1W2G3I4E5P6H7M8O9V:I;K<S=<>S?L@\A]B?CJDLEXFCGVHMIVJCKXLLMJN?O]P\QLRSS<TPUSVGWIXMYGZ>[V\X]U^V_Y`La2OIC[PTK	T
M@SVULJLUVS@MTKTP[8QYV J!M"I#R$K%J&P'=(T)L*q, -~/R/~0 0q1L2T3=4P5J6K7R8I91:A;M<L=Y>>?V@?ANBPCUD`EFFEGEHJIEJEKFL`MUNPONP?QVR>SYTJUAV]WEXLYMZ@[S\B]M^D__`Oa]JQTPLQ?	I
YLEJ\K@K\JELYI?QLP>DLR `!\"N#Q$C%g&C'm(K)H*J+[,r-~.r/[0J1H2K3m4C5g6C7Q8N9U:L;D<J=e>j?M@GA@BXCHDSEKFdGQHTIQJdKKLSMHNXO@PGQMRjSeTcUOV@WTXZYHZb[b\>]K^L_L`MaOLhJLRTR	_
IR[QTILITQ[RI_RTRLF[HL X!Y"R#N$a%`&B'G(T)F*T+S,`-b.`/S0T1F2T3G4B5`6a7N8R9g:B;^<L=K>S?D@PAQBMC@DTENFdG@HRI@JdKNLTM@NMOQPPQDRSSKTXUDV[WEXDYTZU[S\I]L^F_Z`=aCCT@<CNQ	8
T\XZ]bMb]ZX\T8QNC<PDOG R!E"K#Q$W%P&S'I(H)M*R+W,\-E.\/W0R1M2H3I4S5P6W7Q8K9[:A;B<S=J>A?@@OA]B]CNDLEGFbGNHKIWJZKOL[MBNSOUPSQVRQSUT:UHVXWDXFYcZP[R\S]`^L_G`Ra]=NKPVR?	M
NOZLIMOV>ANXNQ`PROYTLV S!J"N#O$W%M&I'M(S)P*T+O,T-:.T/O0T1P2S3M4I5M6W7O8N9[:X;F<G=M>T?Y@>A\BPCQDWERFQGYH[IDJ?KELRMLNMOJPGQTROSRTTU^VdWIX\YQZS[Z\I]N^Y_U`aaUPNU=\RI	P
TCX9]LRLIYENTCUFXL\NEY [!X"L#\$W%K&R'F(A)H*K+M,:-K.:/M0K1H2A3F4R5K6W7\8L9?:E;P<V=M>N?Q@[AVBKCIDOEIFEGYHQIDJSKDLEM?NCOJPQQNRRSOTJU[VDWEXcYQZQ[i\D]_^N_M`EaNVOJS[OK	K
SI]IZMVCMEGNCb`XOI>WCN I!O"Q#Q$O%O&a'K(S)H*K+Q,O-E.O/Q0K1H2S3K4a5O6O7Q8Q9K:U;W<Q=S>A?K@PALBZCSDOEHFKGLH_ICJXKKL_MXNFORPAQVRNSDTNUUVgWWXSYNZ9[@\7]C^Y_\`RaKVfP]\GP	G
RKFVNLXS[aBT=XbE[VS9DK P!P"\#;$R%I&J'R(^)]*I+_,P-U.P/_0I1]2^3R4J5I6R7;8\9F:C;T<P=F>\?C@IA?B`CUDAETFIGFHMI;JQKOL^MFNAOEPIQWReSUTSUDVAWCXVYZZM[B\W]N^H_?`=a^JRTXeM[	F
AO;@GUM=OIJINWTOG?b^>S S!P"K#N$=%F&T'J(S)F*=+J,R-M.R/J0=1F2S3J4T5F6=7N8K9G:];=<P=L>\?P@RAQBQCMDMERF<GRHQIJJfKXL`MXNIOZPOQZRISXT`UXVfWJXQYRZ<[R\S]T^J_J`TaGYZBURQL	[
QUSIC``OZ\^YNVJQF?F@SV T!G"O#B$S%U&b'E(N)N*f+Q,T-@.N/e0]1V2K3F4Q5I6f7J8J9W:R;F<B=G>_?I@MAXB_CWDSERFKG[H]I;J>KOLKMVNGOUPLQURGSVTKUOV>W;X]Y[ZK[R\b]E^K_I`Ja[WQQHJHU	V
LVGdEJNWRFUWD:UEYa\RXM G!N"K#Q$D%E&P'P(P)X*A+U,L-O.Z/P0X1_2O3=4J5J6Q7G8P9Q:<;_<I=B>G?V@mA;BHC[DHEIF^GEHLIaJMKNLaMVNPO?PJQ?RPSVTaUNVMWaXLYEZ^[I\N]R^R_V`PaRNPNOLRW	\
_WIB?LQYPOCVbKdVGUQSCS X!C"T#\$R%H&M'V(U)N*I+H,M-C.S/b0M1O2P3U4L5T6G7D8I9T:I;H<Q=;>K?8@IAbB?CZDIELFGGFHWILJQKUL[MbN<OCPTQCR<SbT[UUVQWLXWYFZG[L\H]P^F_S`RaLM@ZHNJQ	M
KLQ^DYPSHYV<>`IM@OOJ\M W!O"Q#L$I%]&Z'Z(H)K*P+K,U-_.I/K0@1[2Q3R4H5O6L7H8T9\:[;L<m=H>O?B@LARBICNDEEEF7GVHNIKJPK?LUMONMOQPFQQRMSOTUU?VPWKXNYVZ7[E\S]U^G_P`Sa\KbUSIRU	E
URLDQPWUGLZ9RRKRR9ZLGU W!P"Q#D$=%<&K'J(P)M*R+K,R-J.T/U0@1O2K3O4a5I6M7Q899]:U;M<X=i>G?\@`AGBTCBDREUFGGKHQIRJJKVLVMUNKOUPUQURKSUTVUVVJWRXQYKZG[U\?]Z^X_T`VaOC^LLT?M	U
M8QWEMZU[XJcaJXJacJX[U Z!M"E#W$K%Y&O'[(H)R*U+O,R-@.T/L0b1F2@3c4b5M6<7H8R9S:Y;[<U=M>]?_@SAKBWCQDOEMFTGIH]IPJCKZLOMHNZOMPiQMRZSHTOUZVCWPX]YIZT[M\Q]H^K_=`Ma6RbJKPSV	J
LSSLRMLKTGPBT9C9TBPGTK L!M"R#L$B%N&b'X(F)\*L+S,L-U.J/]0L1I2K3B4V5Z6]7T8N9\:];I<C=J>O?Z@ZASB[CMDNE1FNGCH[I_JAKHL@MZNaO_PvQ_RaSZT@UHVAW_X[YCZN[1\D]?^Q_P`HaMG]`ZDVR	P
NMIGGTVEVDWUVePeVUWDVE V!T"G#G$M%H&K'P(i)T*M+A,Q-W.k/@0A1=2@3[4N5H6P7N8N9[:X;K<[=Y>M?K@KAFB:CZD]EGF>GKHRIFJBKPLMM[N~P9Q~R9R~S[TMUPVBWFXRYKZ>[G\V]O^;_T`[a5IIQLYKF	<
=MUDKTOVWOfISS?SSIfOWV O!T"K#D$J%C&G'B(])Y*=+M,R-Q.J/H0X1N2F3R4I5M6W7M8h9A:E;_<Q=M>Y?M@EA^BPCQDQESFVGFHVI]JMKULPM~P S~V+U~T S~TPUUVMW]XVYFZV[S\O]]^X_U`>aMcV\aW<S	M
FYHASZKUNdJQP]J]PQJdNU K!Z"S#A$L%J&R'K(O)Z*]+`,E-O.B/D0A1K2K3E4N5T6J7G8W9M:Q;D<U=W>E?D@KAUBVCZDFETFMGMHPILJIKjLkN2R~ZL_E\LV~T2TkUjVIWLXPYMZM[T\[]8^G_T`>aXJO^PY]I	K
]U^W??\FRGKX[DSD[XKGRF \!?"?#W$J%I&P'I(F)I*a+^,R-X.J/I0V1T2B3\495I6[7]8k9L:N;S<P=D>L?L@YAMBPCODLEUF=GVH@IPJRK:L~N~T-^<d~`<X-T~T~U:VRWPX@YVZ=[U\Y]F^D_E`JaTVKUDN=]	B
F`YT\KDJZIKThz~zhTKIZJ D!K"\#T$=%T&d'>(L)M*O+V,U-W.5/?0e1[2>3J4S5G6J7?8D9c:P;N<U=G>R?N@VAEBMCZDTETFMGMHPILJIKjLkN2R~ZL_E\LV~T2TkUjVIWLXPYMZM[T\E]U^Y_I`ca@TPRGAR=	X
WPVaFNMN`NJg  ~  gJN`N M!N"F#a$X%Z&d'<(@)B*G+X,P-I.L/E0X1R2N3=4I5@6I7U8F9U:E;a<M=J>W?W@EACBCCUDHESFVGFHVI]JMKULPM~P S~V+U~T S~TPUUVMW]XVYFZV[S\M]D^V_Q`FaMRX_\JYD	N
TLI?K@[FDCs e## !#e sCDF [!@"K#?$]%[&O'W(T)N*3+G,D-M.X/N0H1Z2V3Y4K5R6K7Y8V9Z:H;N<X=M>D?G@3ADBJCEDEEGF>GKHRIFJBKPLMM[N~P9Q~R9R~S[TMUPVBWFXRYKZ>[G\R]L^\_``GaVNHWY>?[	X
XXIJQFYWOJ~  +H3~-H"  ~JOW Y!F"Q#J$N%R&C'V(\)P*d+O,V-M.L/B0K1I2Q3Z4^5W6^7Z8Q9I:K;B<L=M>V?O@dADBOCODIE1FNGCH[I_JAKHL@MZNaO_PvQ_RaSZT@UHVAW_X[YCZN[1\W]T^E_S`JaEMQZRLVS	O
TYP?TLXSQT~~! 2~=~4~% ~~TQS X!L"T#?$R%G&P'D(])I*S+A,G-^.Z/a0>1U2V3O4A5L6A7O8V9U:>;a<Z=^>G?A@SA[BSCMDTEMFTGIH]IPJCKZLOMHNZOMPiQMRZSHTOUZVCWPX]YIZT[M\J]I^P_O`KaTNRVPMDK	9
BORJQFYWOJ~  +H3~-H"  ~JOW Y!F"Q#J$T%X&J'P(P)S*N+F,J-O.Q/I0T1K2P3K4b5]6b7K8P9K:T;I<Q=O>J?F@NATBSCRDYEUFGGKHQIRJJKVLVMUNKOUPUQURKSUTVUVVJWRXQYKZG[U\D]X^A_N`OaK[LOH>RJ	[
XF@?K@[FDCs e## !#e sCDF [!@"K#?$V%L&A'X(K)F*O+R,P-`.S/D0O182Q3E4U5O6U7E8Q98:O;D<S=`>P?R@OANB6CMDIEEF7GVHNIKJPK?LUMONMOQPFQQRMSOTUU?VPWKXNYVZ7[E\C]^^]_S`HaUE?XKDN[	S
N9RaFNMN`NJg  ~  gJN`N M!N"F#a$`%Z&K'Q(>)R*F+a,U-P.U/Z0I1U2]3I4N5S6N7I8]9U:I;Z<U=P>U?a@FAIBFCHD@ELFGGFHWILJQKUL[MbN<OCPTQCR<SbT[UUVQWLXWYFZG[L\P]I^E_P`IaMMOFFTV=	V
\NQT\KDJZIKThz~zhTKIZJ D!K"\#T$B%G&D'a(@)W*S+f,X-\.V/B0L1B2B3J4M5P6M7J8B9B:L;B<V=\>X?f@SAUB_CHDYEIF^GEHLIaJMKNLaMVNPO?PJQ?RPSVTaUNVMWaXLYEZ^[I\K]e^D_\`EaPSZFMP[D	U
Q8AW??\FRGKX[DSD[XKGRF \!?"?#W$O%U&R'L(H)@*U+T,A-J.?/J0Z1T2E3b4v5~6v7b8E9T:Z;J<?=J>A?T@UAYB`CSDTERFKG[H]I;J>KOLKMVNGOUPLQURGSVTKUOV>W;X]Y[ZK[R\S]5^L_=`Ya@DQ^WdAZ	K
OESASZKUNdJQP]J]PQJdNU K!Z"S#A$V%G&Q'U(\)S*Q+O,P-R.L/I0Z1U2x3~5~7%7~7~8x9U:Z;I<L=R>P?O@QAMBACgDZERF<GRHQIJJfKXL`MXNIOZPOQZRISXT`UXVfWJXQYRZ<[R\D]F^R_P`YaJDRFSVTP	T
BU]DKTOVWOfISS?SSIfOWV O!T"K#D$I%U&`'D(a)U*H+?,V-D.L/E0P1M3 5~:{> <{9~9 9M:P;E<L=D>V??@HA`B\CMDVEKFJGVHMIQJDKTLXMMNOOiPOQKRNSWTPUGV]WHX\YAZI[D\U]K^D_J`La[Q]Y\><D	C
ADBGGTVEVDWUVePeVUWDVE V!T"G#G$\%O&C'U(H)U*\+A,P-\.W/G0O1~3~9~DFK FF=~9~9~:O;G<W=\>P?A@\A\BOCRDTETFVGNHSIUJIKULFMIN@OHPMQMRXSZTHUNVZWGXCYMZ][G\M]@^E_K`<aEKMJ`PVV	^
O:BLRMLKTGPBT9C9TBPGTK L!M"R#L$W%B&G'N(I)D*U+R,L-O.Q/R0E1x4 < J/S L/@ : 9x:E;R<Q=O>L?R@UAQBCCIDTE]FZGKHDI_JYKIL_M[NIOMPSQMRHScTFUFVBWLXFYJZO[D\R]C^H_J`Mab]5cSMD`	I
M?BWEMZU[XJcaJXJacJX[U Z!M"E#W$Q%A&O'J(b)4*\+A,P-\.W/G0O1~3~9~DFK FF=~9~9~:O;G<W=\>P?A@\AUBDCJDOE[FCGSHcI`JHK]LJMTNXOUP\QZRWSOTGUNV]WQXKYFZD[T\D]S^N__`RaBTQKRMbW	T
CX^DQPWUGLZ9RRKRR9ZLGU W!P"Q#D$@%W&R'U(I)U*H+?,V-D.L/E0P1M3 5~:{> <{9~9 9M:P;E<L=D>V??@HASBVCIDKEUFaGHHTIRJJK[LZMONFOWPPQ[R:SHTFUTVPWOXWYEZG[L\U];^Y_E`QaZU[NGXHP	C
^BJIaWH\JKPIQLC_IIZR_M U!Z"T#A$?%O&M'U(I)D*Q+O,P-R.L/I0Z1U2x3~5~7%7~7~8x9U:Z;I<L=R>P?O@QASBGCXDFEUFFGHHMIZJUK\L]MNNdOZPSQURJSbTRUMVNWNXNYNZX[I\R]X^T_V`KaLTBIXNID	O
RLR\TUPcGXILSP>ZTDORX^ J!F"G#M$O%:&R'C(M)V*U+T,A-J.?/J0Z1T2E3b4v5~6v7b8E9T:Z;J<?=J>A?T@UA_BGCCD?EBFaGPHJIFJSKDLMM\NPOBPFQRRLSQTXURVMWDXLYPZU[N\E]c^H_e`NaGMIYFG<L	R
KE?WPUDGJP?[OHICXLEHTC P!Y"I#J$\%e&P'H(K)T*S+f,X-\.V/B0L1B2B3J4M5P6M7J8B9B:L;B<V=\>X?f@SALB<CDDOEPFEGCHUIIJEKMLMMTNYOFPUQXRLSRTJUQVXWeX[YAZO[G\E][^F_>`OaCC@HR:JJ	J
F@F@_TbHNLMLROC_RUV`MM E!F"A#@$J%D&F'F(Q)j*F+a,U-P.U/Z0I1U2]3I4N5S6N7I8]9U:I;Z<U=P>U?a@FAHBPCRDKEKFBGSHOIOJ\KSL]MVN>O[PSQ@RSSGTWUUVIW[XWYiZ^[N\G]D^L_W`IaOZbBIJC?	V
SNCTDNN@TCYjJ<EeSR[SB` `!\"W#R$>%V&J'P(J)N*O+R,P-`.S/D0O182Q3E4U5O6U7E8Q98:O;D<S=`>P?R@OAQBECSDLEIFUGIH_IXJAKLLRMTNQOYPOQ`RVSYTWULVQW8XRY?ZQ[]\V]R^J_F`RaOJCREM8U	W
YB=H\MM[MWKNXRXWM_jYJW R!4">#P$X%S&='S(F)U*N+F,J-O.Q/I0T1K2P3K4b5]6b7K8P9K:T;I<Q=O>J?F@NAXBNCKDOEGF9GZHbIOJTKGLBMCNPO_PVQ\RgSITSUJVJWJXAYWZX[[\=]S^?_D``aINKPRILK	X
SVKcPTTMWKDGYHXUIY5HGN F!N"R#S$L%J&P'W(<)Y*S+A,G-^.Z/a0>1U2V3O4A5L6A7O8V9U:>;a<Z=^>G?A@SADB[CLDMERFXGWHMIKJ^KULPMPN8O?P<Q>RQS_TEULVBWGXWY[ZQ[L\e]S^I_F`^aRRFEA[RU	\
NTILEIPGXFUATTIXE]ON]G >!G"\#P$O%:&H'g(:):*d+O,V-M.L/B0K1I2Q3Z4^5W6^7Z8Q9I:K;B<L=M>V?O@dA:BQCFDREPFQG;H[IDJKKcLAMHN_O[PIQXRNSETIU;VQWNXOY3ZY[D\Q]S^A_E`MaNVaXSNYa	E
KPPQ?YIQQSLF\HBMWOMQZN E!Z"T#E$K%?&\'Y(Q);*3+G,D-M.X/N0H1Z2V3Y4K5R6K7Y8V9Z:H;N<X=M>D?G@3AaBJCGDFEKFMGXHRIJJGKMLRMLNFOPP@QZRMSKTeUKVTWQX9YCZQ[R\J]S^H_U`JaL<\Q_EYa	P
LGPGULOLPJNLHFAPQ^LQgL Z!R"K#J$K%K&O'Q(;):*G+T,L-T.H/]0I1I2<3U4[5b6M7D8a9F:T;\<?=Y>X?W@_ATBRC[DIE=FGGSHbICJ>K[LVMKNPONPLQPR?SHTKUCVUWPX]YKZN[O\=]I^Q_[`AaN?E^LLDG	]
QVC=SVURSMO>OXWYOSIN[T m!X"C#J$E%P&K'L(J)<*>+O,O-@.N/_0K1a2L3Z4A5O6R7Q8V9J:];N<F=X>E?1@]A?B`CODHEOFTGIHBIVJQKSLMMDNLO>PXQNRUSUTUUNVNWDXUY<ZB[O\M]S^U_S`PahaTjZLGC	D
RJ^GRM_HW^LELHTXSJPZ>@ I!J"H#\$d%D&H'K(S)J*U+J,P-Q.F/S0K1<2:3Y4X5O6Q7R8N9X:X;O<]=c>C?F@SAEBQCADPEPFOGMHPIFJRKMLdMVNTO_PTQ[RSS[TMUBVUWHXBYKZ\[H\Z]Q^X_P`WaJ<[NJ^N\	B
UOQPOOOJQGKPOOMMVV[LHK Q!O"3#J$J%I&>'b(T)d*A+V,L-O.\/\0E1E2a3G4<5^6A7O8X9\:O;S<K=N>h?D@OAIBECPD\EDFIGbHSIVJVKPLOMKNJOaPbQ]RRS`THUWVIWZXEYSZJ[N\I]K^E_Q`VaTNNYcMPM	@
MMQOIFVE@T]WXIDPDXAHLK P!B"\#b$S%_&F'\(L)K*C+G,8-P.]/R0Y1V2Z3`4J5V6T7[8R9]:J;N<R=S>^?S@AAMB?CFDEE9FHG@HJIMJHKLLCMVNSOWPUQ<ROSITBU^VXWCXaYCZU[9\=]Y^V_Z`GaG