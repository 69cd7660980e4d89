SIMPLE  =                    T                                                  BITPIX  =                   16                                                  NAXIS   =                    2                                                  NAXIS1  =                   96                                                  NAXIS2  =                   72                                                  EXPTIME =                   60                                                  DATE-OBS= '2027-01-06T21:03:15'                                                 END                                                                                                                                                                                                                                                                                                                                                                                                                                                                                                                                                                                                                                                                                                                                                                                                                                                                                                                                                                                                                                                                                                                                                                                                                                                                                                                                                                                                                                                                                                                                                                                                                                                                                                                                                                                                                                                                                                                                                                                                                                                                                                                                                                                                                                                                                                                                                                                                             `RNSGBX	Q
QOPJJX__NUUTU]OPaLZKHA e!@"B#N$K%[&T'@(M)P*L+I,Q-I.G/B0D1K2Q3Q4E5L6_7O8N9O:I;E<8=N>X??@=AGBhCGDDESFfGUHRI]JTKQL<M=NdOLPCQ^RESMTPUHVQW_XPY]ZS[U\J]9^9_D`TaYUHM=LJE	V
NLUATMBPPJOWOK:\\PZYY` M!F"F#M$B%O&['X(1)A*T+E,Y-L.h/N0B1E2E3^4O5_6J7G8Y9[:C;L<==N>V?H@OALBRCIDeEDFNGRHbIHJGKOLZM_NYOQP^QFRGS\TCUbV<WTXYYZZA[K\L]W^H_D`NaZM>bV@MW	P
NORJKJIWLSLL[^KJUUBDVG I!W"d#V$F%@&^'[(W)F*O+U,W-Q.G/I0D1R2^3H4X5S6L7V8V9B:Q;E<==L>O?O@RALBHCODAEOFZGKHBIKJZKOLAMONHOLPRQOROSLTIUGVNWEXXYVZU[I\\]O^W_Q`XaUETANKCQ	Z
`[ANU]`]UNA[`ZQCKNOSY_ K!G"O#k$`%Z&Q'^(S)G*I+Y,=-R.V/P0D1J2N3P4V5G6F7@8Z9U:W;L<U=`>T?@@\AMBKCWDQEcFUGEH\IEJUKcLQMWNKOMP\Q@RTS`T]U;VYWJXKYTZP[J\@]\^C_L`SaAHCQUPIJ	>
SKSZbJUJbZSKS>JIPU>OQT b!O"R#A$S%O&S'A(G)B*Y+W,Q-g.J/L0X1L2L3[4J5[6G7O8^9=:`;M<K=X>R?V@RAIBTCUDNE[FhGPHPIPJhK[LNMUNTOIPRQVRRSXT\UVVIWHXDYRZN[J\P]I^Q_``caSKYPG]KW	O
WChZDMTMDZhCWOWK]GVFER U!]"L#B$\%Q&W'_(R)Z*?+P,J-D.K/>0I1G2F3F4D5P6V7K8A9;:W;H<U=V>Q?T@PATBNCSDWEYF\GHHKIHJ\KYLWMSNNOTPPQTRQSVTMUMVAW^XSYRZJ[T\_]a^N_K`VaUWHVZHTS	I
BPP?E@O@E?PPBISTHZS<M? U!Q"N#M$D%H&?'X(?)F*I+F,V-@.M/H0^1R2S3K4V5P6G7[8V9T:M;[<_=K>X?Y@_A7BRCFDRERFMG^HNI^JMKRLRMFNRO7P_QYRXSKTJUNVVWWXMYYZB[M\L]V^?_F`QaPW`XLYHB	N
`Z_54XGX45_Z`NBHYLCAYI Q!B"C#O$M%R&\'I(I)[*C+J,T-N.M/R0N1U2H3O4Q5S6C7O8U9g:P;W<W=Z>b?O@OANBNCADZE`FXGGHAIGJXK`LZMANNONPOQORbSZTGUiVLWFX>YXZU[B\[][^W_B`_aNPUQNPLM	T
@YKGJ<R<JGKY@TMLPNNJCX O!b"E#G$M%V&>'E(P)B*E+7,B-K.B/70E1B2P3E4>5V6M7G8E9N:O;E<:=F>c?M@eAGBRC9DSEJFWGQHQIQJWKJLSM9NROGPeQMRcSFTOUPVEWIXMYSZ\[I\O]Q^M_G`baI9STQLPR	N
NIB@[UPU[@BINNRPLQLS[\ >!Q"D#N$M%V&5'N(K)X*U+L,R-Q.R/L0U1X2K3N455V6M7N8D9K:Q;<<Y=P>D?\@_AKBJCNDEEHFWGVHeIVJWKHLEMNNJOKP_Q\RDSPTEUPVaW_XOYKZB[I\I]<^H_I`aaGPJI^PSU	K
RUccnvyvnccURKUSP^KAMM E!L"V#R$A%Q&V'G(P)H*J+O,]-R.]/O0J1H2P3G4V5Q6A7R8V9<:C;L<J=<>B?_@_ALBUCDDhE~F~H I&J J~K~LhMDNUOLP_Q_RBS<TZULVKW[XOYPZQ[Z\[]X^Q_X`HaNPOFKKYi	E
ZU~~$~~~$~~UZEiYKKGINh K!Y"C#H$O%I&^'P(Q)\*P+`,P-Z.P/`0P1\2Q3P4^5I6O7H8C9?:D;C<I=X>`?O@UAABQCjD~F~H~K L~M L~L~L~MjNQOAPUQOR`SXTIUVV^WTXMYPZ9[K\W]M^P_I`TaR^bSOZXP	U
Jp =VtqtV= pJUPXZO=UYc P!j"G#C$F%]&R'M(W)N*J+O,P-V.P/O0J1N2W3M4R5]6F7C8G9F:J;N<W=J>P?X@[AKBHC~EiHTLTP~S R~PTNTMiM~NHOKP[QXRPSJTJU9VLWLXJYWZV[[\V]O^@_I`XaFCLWSaZK	X
f~ V~ "v! ~V ~fXKZaSHRJY P!b"G#M$G%I&S'I(N)]*K+L,R-H.R/L0K1]2N3I4S5I6G7M8G9P:K;F<T=G>=?D@HAOBWC~E~IWN~T W V R~OWM~M~NWOOPHQDR=SGTHUOVHWOXZYYZd[@\R]A^\_U`LaVM]VJ\VZ	P
m   n$~),&~ n   mPZV\JX\`F <!X"Q#X$R%Z&D'F(Q)A*N+S,X-V.X/S0N1A2Q3F4D5Z6R7X8Q9C:6;U<@=J>P?X@[AKBHC~EiHTLTP~S R~PTNTMiM~NHOKP[QXRPSJT?UKVRW[XTYMZ4[D\Y]V^a_L`^aVK]OSaZK	X
f~ V~ "v! ~V ~fXKZaSMHKZ Y!\"E#E$C%O&S'J(K)a*[+x,k-s.k/x0[1a2K3J4S5O6C7E8E9_:Y;A<T=X>`?O@UAABQCjD~F~H~K L~M L~L~L~MjNQOAPUQOR`SXTKUQVSWNXFYPZB[Y\S]S^[_B`XaTRICOZXP	U
Jp =VtqtV= pJUPXZOQOXQ H!K"?#]$Y%W&O'D(X)g*~, -[.~/[0 0~1g2X3D4O5W6Y7]8?9E:P;S<T=<>B?_@_ALBUCDDhE~F~H I&J J~K~LhMDNUOLP_Q_RBS<TZUWVRWDX1YWZ@[V\V]R^>_T`QaZELFKKYi	E
ZU~~$~~~$~~UZEiYKKF3FP @!W"X#F$N%N&@'\(n* , .~1^3+3^2~2 2 2n3\4@5N6N7F8X9U:P;D<^=P>D?\@_AKBJCNDEEHFWGVHeIVJWKHLEMNNJOKP_Q\RDSPTJULVSWSX;YOZI[J\O]a^J_J`EaPROT^PSU	K
RUccnvyvnccURKUSP^VM[J @!H"B#b$?%\&R'i(~+ .\3~9/<1;/7~4\3 2~3i4R5\6?7b8B9O:=;I<Y=F>c?M@eAGBRC9DSEJFWGQHQIQJWKJLSM9NROGPeQMRcSFTTU]VXWJXFYDZR[Q\_]Q^R_V`RaUK6UQLPR	N
NIB@[UPU[@BINNRPLQKSPV b!N"Z#M$M%K&X's) +a0 6~> A~@ :~6 3a3 3s4X5K6M7M8Z9M:>;N<[=Z>b?O@OANBNCADZE`FXGGHAIGJXK`LZMANNONPOQORbSZT`U_VRWWXWYQZY[d\P]A^F_P`LaTLB>NPLM	T
@YKGJ<R<JGKY@TMLPNECNA L!W"B#b$?%\&R'i(~+ .\3~9/<1;/7~4\3 2~3i4R5\6?7b8B9J:U;P<^=K>X?Y@_A7BRCFDRERFMG^HNI^JMKRLRMFNRO7P_QYRXSKTGUKV=WQXNYLZU[T\W]F^=_C`PaEDUSLYHB	N
`Z_54XGX45_Z`NBHYLK?DE I!V"X#F$N%N&@'\(n* , .~1^3+3^2~2 2 2n3\4@5N6N7F8X9N:Y;M<W=V>Q?T@PATBNCSDWEYF\GHHKIHJ\KYLWMSNNOTPPQTRQSVTGUKVNWVXTYLZQ[`\B]\^O_I`]a]OIFZHTS	I
BPP?E@O@E?PPBISTHZDM]M I!`"?#]$Y%W&O'D(X)g*~, -[.~/[0 0~1g2X3D4O5W6Y7]8?9L:K;S<?=X>R?V@RAIBTCUDNE[FhGPHPIPJhK[LNMUNTOIPRQVRRSXTHULVTW[XQYNZS[L\T]Y^V_H`WaIKKMG]KW	O
WChZDMTMDZhCWOWK]GJ=[S R!U"E#E$C%O&S'J(K)a*[+x,k-s.k/x0[1a2K3J4S5O6C7E8E9[:U;U<A=`>T?@@\AMBKCWDQEcFUGEH\IEJUKcLQMWNKOMP\Q@RTS`TOUVV4WYXGYLZ_[]\G]I^__K`PajKXGUPIJ	>
SKSZbJUJbZSKS>JIPU>FMT J!U"Q#X$R%Z&D'F(Q)A*N+S,X-V.X/S0N1A2Q3F4D5Z6R7X8Q9B:Y;P<P=L>O?O@RALBHCODAEOFZGKHBIKJZKOLAMONHOLPRQOROSLTFURVSW@XSYCZO[C\M]O^I_K`QaQM1aNKCQ	Z
`[ANU]`]UNA[`ZQCKN4W8V P!a"G#M$G%I&S'I(N)]*K+L,R-H.R/L0K1]2N3I4S5I6G7M8G9I:J;R<B=l>J?]@AAIBHCXDbEcFNG5HHIYJIKWLUMXNMOUPGQXRTSATQU;VNWVX@YQZS[R\\]^^9_U`\aM`SZTMCS	N
?L\PdSYRJLNeWFPW^JLMIF Z!Z"G#C$F%]&R'M(W)N*J+O,P-V.P/O0J1N2W3M4R5]6F7C8G9R:Q;J<<=S>\?Q@MAFBXCADLEPFKGYHLIKJDKBLSMTNMOPPSQMRNS`T[ULVHW`XOYQZQ[\\]]a^S_j`KaRY^OGSHT	T
b[Z]FQGR3^G]_?GBD[BEMM V!C"C#H$O%I&^'P(Q)\*P+`,P-Z.P/`0P1\2Q3P4^5I6O7H8C9S:;;P<Y=Z>I?V@PATBaCDD\EGFSGVHZI5JVKeLRMMNOOQP>QKRHSITKUHVCWRXNYOZM[N\I]?^V_W`2aUIcKP[2P	A
ICVNQRdSEVZITOYG]OK^ZV :!S"V#R$A%Q&V'G(P)H*J+O,]-R.]/O0J1H2P3G4V5Q6A7R8V9I:R;P<N=P>Y?R@IAPBECSDJEUFAGVHHIMJ6KYL\MQNHOOPLQWRXSGTUUOVJWUX^Y4ZV[W\W]K^P_@`CaVQOb_MKX	T
ZBB3MJ^?NXTAMZEONOLXTG J!A"D#N$M%V&5'N(K)X*U+L,R-Q.R/L0U1X2K3N455V6M7N8D9Q:J;L<S=M>V?>@[AVBBCMDEETFIGLHjIKJMKRLQMSNUORPTQRRWS\THUEVMWVX3YOZ[[?\P]J^O_Q`GaQOFIIXJU	L
:NDZbRI<LHPYV^9KXUMOMU K!P"E#G$M%V&>'E(P)B*E+7,B-K.B/70E1B2P3E4>5V6M7G8E9P:C;?<Q=G>X?P@WA_BUCEDXEZFGGLH6INJAK6LXMPNYONPWQNRYSPTXU6VAWNX6YLZG[Z\N]H^=_U`RaVVJDEQET	;
NGPZNBIGSTSUA]XDTBUdSQ Q!I"i#D$^%Z&H'>(E)N*D+B,J-D.G/L0S1F2L3;4L5L6N7X8Z9F:?;X<==F>d?C@UAHBCC<D@EQF[G;HGIZJFKPLbMXNTOPPYQPRTSXTbUPVFWZXGY;Z[[Q\`]F^M_K`FaSaITMI`N	@
DOJ[CUYSTHDRRIhRHX_:TW G!X"b#H$O%O&D'K(P)^*Z+E,Y-?.B/J0H1;2K3R4S5U6M7F8S9C:T;R<B=G>K?H@<APBTC^D?EMFHGGHYITJcKULLM1NNOUPUQURNS1TLUUVcWTXYYGZH[M\Q]^^B_L`YaUVBIQOIZ	Y
MFL^[O[DdD[VTILUDOH_aL F!W"L#e$K%O&8'b(R)Q*P+B,a-X.J/U0[1T2N3`4J5g6=7Q8D9Y:;;a<C=G>[?S@fAEBMCIDNEMFQGWHDIIJQK\LJMDNQOUPSQURQSDTJU\VQWIXDYWZQ[M\C]S^M_V`JaHCSK@@HO	]
\VSc=X=`@TLP>UPQINRRAG X!U"C#N$I%N&['I(P)b*^+I,W-I.N/L0i1P2D3P4Q5<6<7\8B9V:O;S<E=I>]?G@:ATBICVDMEKFHGHHRI[JMKNLGMJNFOMPXQMRFSJTGUNVMW[XRYHZH[K\N]T^L_K`HaGCSGOKT<	K
KYPX@CbONXFXPJUJPXFXNO b!C"@#X$J%^&Z'N(O)K*H+=,P-T.\/^0Y1T2b3E4A5W6U7K8U9C:F;@<I=[>\?X@JA<BSCIDIEHF`GYHCI@JLKEL[MKNMORPMQRRMSKT[UEVLW@XCYYZ`[H\O]]^W_``XaVVWEOQPQ	=
DYZ>7MROXK[JRJGJRJ[KXO R!M"7#>$Q%I&b'C(@)F*P+R,N-A.W/R081Q2B3S4V5[6H7S8E9J:N;F<@=`>B?S@TAgB^CDDOEDFWGSH@INJRKELFMNNQOPPQQPRQSNTFUEVRWNX@YSZW[D\f]T^P_d`HaH<<Q_DWW	U
HERUIRVBRYL_H`1`H_LYRB V!R"I#U$^%S&S'G(R)\*M+H,C-M.W/X0J1?2W3K4X5K6N7K8R9L:Y;I<^=N>K?T@VAHBCCJDWEOFVGYHbISJLKJLWMRNTO]PbQ]RTSRTWUJVLWSXbYYZV[O\H]Q^Z_X`>a`ZLOTPPU	R
AIRWTB;LNNV_?c^c?_VNNL ;!B"T#W$T%E&X';(C)E*R+\,S-W.S/]0R1M2d3a4I5S6U7T8S9`:F;A<M=G>M?V@VANBRCIDPEMFLGCH=IRJUKfL\M~N~P Q R R~S~T\UfVUWRX=YCZL[M\g]b^c_H`;aROIgQ?QT	Y
?IVNTOUaVJ[WBJYJBW[JVa U!O"T#N$A%J&N'O(:)Q*E+H,V-P.@/J0[1W2J3G4S5I6?7G8Y9E:P;G<O=G>K?K@MAXBMC]D5EQFEGIH\I>JZKpL~N5P\R`T T`T\T5T~UpVZW>X\YIZE[Q\[]R^d_K`OaWT\YLENZ	U
FVULRUOV;CPNKGTGKNPC;V O!U"R#L$E%A&R'K(J)L*T+W,X-V.T/H0T1d2H3C4J5N6U7V8G9X:U;D<R=G>T?J@EAWBLCADNEYF`GMH[IUJfK~MNO~SsW?Y`Y?WsU~UNU~VfWUX[YMZ`[Y\X]V^Y_K`La_FG]LEeD	Y
TBJXZMMI_RTdaWWWadTR_I M!M"Z#X$L%Y&Y'L(L)d*T+X,T-=.\/a0V1[2T3K4T5Q6A7J8H9H:K;X<Q=O>W?N@=A`BJCKD[EXFMGSHTIMJ_K~M~P~UYZ \~\ YYV~U~U~V_WMXTYSZM[X\V]S^T_J`QaUVI;eYBV	V
O^Y^QTKKLBJdh|^|hdJBLK K!T"Q#^$O%;&T'L(^)U*Q+M,Y-L.O/E0Z1I2H3Q4E5Z6k7[8M9D:T;E<D=X>T?R@EALBMCOD^EYF`GMH[IUJfK~MNO~SsW?Y`Y?WsU~UNU~VfWUX[YMZ`[Y\K]F^S_8`Oa_EAORjT[	\
DXeFWRTQN[w~ w~w ~w[NQ T!R"W#F$N%R&M'P(R)N*;+J,I-U.N/W0E1Z2O3Z4>5[6G7c8R9E:J;F<U=K>G?@@MAWB1CTDWEQFEGIH\I>JZKpL~N5P\R`T T`T\T5T~UpVZW>X\YIZE[Q\P]T^V_A`IaFKNDYXQB	>
OSTZTRDBM}         }MB D!R"T#Z$X%F&G'=(I)F*D+T,D-T.I/U0E1U2E3R4N5N6N7R8E9U:E;U<I=T>D?T@DAKBRCTDYEMFLGCH=IRJUKfL\M~N~P Q R R~S~T\UfVUWRX=YCZL[M\Q]U^J_>`JaMWZHQOIW	P
QOBUHFNbt~  ~%~) '~#~   ~tb N!F"H#U$P%Z&Q'R(N)G*S+D,E-Y.W/P0Z1W2A384O5V6O788A9W:Z;P<W=Y>E?D@SAIBVCND_EOFVGYHbISJLKJLWMRNTO]PbQ]RTSRTWUJVLWSXbYYZV[O\C]>^M_F`TaKFNPOAIJ	O
WWKXMLTVy ~{# + / - ' !{~ yV T!L"M#X$8%g&U'U(N)U*L+G,Z-L.O/Q0K1X2^3N4>5G6>7N8^9X:K;Q<O=L>Z?G@LA\BHCADJEDFWGSH@INJRKELFMNNQOPPQQPRQSNTFUEVRWNX@YSZW[D\I]X^S_H`UaP]K\MLSX	^
INNUHFNbt~  ~%~) '~#~   ~tb N!F"H#U$R%F&N'B(R)G*V+L,\-J.D/Y0W1M2W3N4=5_6=7N8W9M:W;Y<D=J>\?L@VA?BCCPDKEHF`GYHCI@JLKEL[MKNMORPMQRRMSKT[UEVLW@XCYYZ`[H\]]Q^=_Q`MaHRF=ISGV	P
N1CZTRDBM}         }MB D!R"T#Z$Q%I&N'U(Q)E*G+D,g-A.:/T0T1I2L3C4D5V6D7C8L9I:T;T<:=A>g?D@GACBSCODMEKFHGHHRI[JMKNLGMJNFOMPXQMRFSJTGUNVMW[XRYHZH[K\T][^P_S`OaS;OR9UN_	O
QQ:FWRTQN[w~ w~w ~w[NQ T!R"W#F$K%O&I'J(U)Q*Q+R,L-X.Y/T0T1@2Z3E4P5S6P7E8Z9@:T;T<Y=X>L?R@QA_BHCVDUEMFQGWHDIIJQK\LJMDNQOUPSQURQSDTJU\VQWIXDYWZQ[M\D]T^O_c`LaWRBETR\T	L
HKm^QTKKLBJdh|^|hdJBLK K!T"Q#^$L%T&8'W(U)V*S+Q,L-].D/N0<1R2O3N4U5J6U7N8O9R:<;N<D=]>L?Q@SAMBQCMDSEMFHGGHYITJcKULLM1NNOUPUQURNS1TLUUVcWTXYYGZH[M\N]@^[_;`VaTUMFUMKM	Q
JARXZMMI_RTdaWWWadTR_I M!M"Z#X$J%`&V'S(I)E*K+G,C-O.E/O0G1]2e3d4p5p6p7d8e9]:G;O<E=O>C?G@KA?BKCXDLEQF[G;HGIZJFKPLbMXNTOPPYQPRTSXTbUPVFWZXGY;Z[[Q\B]J^P_f`\aKPMNVVRC	a
FOOLRUOV;CPNKGTGKNPC;V O!U"R#L$Q%S&O'R(T)M*b+B,O-K.T/Y0S1e2~4 576X778 8~9e:S;Y<T=K>O?B@bA@B\CHD:EZFGGLH6INJAK6LXMPNYONPWQNRYSPTXU6VAWNX6YLZG[Z\g]J^R_O`SaESbMLJMT	K
IRaNTOUaVJ[WBJYJBW[JVa U!O"T#N$E%L&H'c(M)X*]+W,H-R.J/X0h2 3~648~:m:~:49~: :h;X<J=R>H?W@]AKBLCHDVE]FEGNHFIVJRKbLMMMN9OMPHQVRVSLTQUQVPW<XOYRZE[\\Y]K^f_R`OaW>QXINJ@	G
CBTWTB;LNNV_?c^c?_VNNL ;!B"T#W$N%D&I'@(\)P*Y+S,I-=.^/a0~2~6 :~?~B~A~>~< :~:~;a<^==>I?S@YAiBXCXDGEMFMGGHIICJYKQLSMENRORPDQUR?SLT<USVKWNXEYJZT[U\J]K^Q_Q`eaQWWLRUST	N
Z;MUIRVBRYL_H`1`H_LYRB V!R"I#U$S%R&D'D(Q)Y*@+V,B-P.C/z0~3(7D=~D GlF A~=D;(:~;z<C=P>B?V@@A:BXCODOE^FQGVHJI\JXKWL:MNN\OMPjQNRTS^TTUNV7WOXNY9ZM[C\G]=^Y_``<aMF[O\W=J	h
@YX>7MROXK[JRJGJRJ[KXO R!M"7#>$C%O&K'Q(>)>*Y+S,I-=.^/a0~2~6 :~?~B~A~>~< :~:~;a<^==>I?S@YA]BHCGD`E`FJGIH]ISJVKSLGMANLOQPTQPRHSGTBUEVSW]XJYRZQ[W\R]a^Q_P`OaIQETN?hJ	P
>O[X@CbONXFXPJUJPXFXNO b!C"@#X$?%H&^'O(U)Q*]+W,H-R.J/X0h2 3~648~:m:~:49~: :h;X<J=R>H?W@]AWBCCIDSEVFJGQHXIaJEKXLPM<NGOWPLQQRHSUTWUJVXWLXZYVZM[R\N]U^S_c`Qa\KJRFC@^	O
M]O]K_1IVPMP``VRMVFMQg ]!F"F#^$U%^&D'6(T)B*b+B,O-K.T/Y0S1e2~4 576X778 8~9e:S;Y<T=K>O?B@bAOBICHD`ETFJGYHVIFJRK_L@MLNWOOP?QERFSjTJU[V_WUXUY6ZC[>\O]J^\_F`Oa?HJJVXSF	\
]OVJIL;\NPWVcDPTDJL_DC [!Q"V#G$M%P&D'I(K)I*K+G,C-O.E/O0G1]2e3d4p5p6p7d8e9]:G;O<E=O>C?G@KABBVCTDPE^FKGSHTIMJWK^LLMTN4OGPGQ]RTSKT[U_VQWRXAYEZF[J\@]P^H_a`6aRG1WEEVU	K
_CNMHUPOONLKGL:NHNTWN< [!H"K#b$X%H&J'^(=)W*S+Q,L-].D/N0<1R2O3N4U5J6U7N8O9R:<;N<D=]>L?Q@SAHBICHDMEEFMGFHJI9JRKPLLM@NYOGPWQURcSNTPUHV:WMX\YMZT[i\E][^Y_E`UaWTXKVBP@	T
LSHRYWMCUL:GEQL@QM\FQR C!A"F#a$X%@&K'J(S)S*Q+R,L-X.Y/T0T1@2Z3E4P5S6P7E8Z9@:T;T<Y=X>L?R@QA<BCC^D^EIFQGRHNITJKKJLXM]NNOSPPQRRPSMTXUSVZWUXUYMZT[R\K]O^U_[`MaMDZELGWD	]
LMDSGHWS<^JZFPDIHWIQNK H!W"X#]$D%^&Y'O(P)O*G+D,g-A.:/T0T1I2L3C4D5V6D7C8L9I:T;T<:=A>g?D@GARBTCIDTERFHGXHKISJKKaL[MTNKOVPKQURVSVTRUVVSWGXMY@Z_[C\G]L^Z_K`RaHSHBaBLD	X
SMFFOOLIOLiMaQROENZGfN >!_"N#C$U%^&I'X(K)X*V+L,\-J.D/Y0W1M2W3N4=5_6=7N8W9M:W;Y<D=J>\?L@VABBQCUDQEaFLGPHRIGJQKZL@MEN@OMPHQZRMSMTQU^VGWNXWYBZ:[X\h]E^C_d`NaLdNWPY9>	L
@MKJPXLQD^DKZD^XGTRMKG O!="J#L$J%K&b'D(T)X*L+G,Z-L.O/Q0K1X2^3N4>5G6>7N8^9X:K;Q<O=L>Z?G@LAKBKCBDSE@FMGOHTIJJ<KNLBM8NLOGPQQ>RQSOTNUkVMWFXLYMZT[L\W]P^<_\`>a[BR_OYjO	V
NVT^\PPEVOHOJOCGDYZIWS B!9"E#O$O%T&K'A(?)^*S+D,E-Y.W/P0Z1W2A384O5V6O788A9W:Z;P<W=Y>E?D@SAXBPC@DGE<FGGSHTILJHKOLSMQNROYPMQFRGSITMUBVHWPX[Y4ZJ[G\O]F^K_D``aUPQfJ?II	]
ACcNG\CSJ>JQ]9FVGHYLRY Z!9"X#F$K%W&K'@(_):*D+T,D-T.I/U0E1U2E3R4N5N6N7R8E9U:E;U<I=T>D?T@DALBPCODZENF[GDHNI`JLKKL4M^NKOJPSQQR\SLT[UXVKWWXCYIZ`[C\B]T^F_R`<aAPKa`ID<	L
RKWYJEJRS]\IHLOWMLJHZM U!Q"W#e$G%Z&I'a(C)i*A+V,W-I.S/W0V1D2G3K4I5B6Y7a8Q9J:@;J<^=L>L?O@eAMB@CCDUEQF<GJHLILJVKRLYMZNUOFPUQ:RNSETPU]VPW=XLYSZW[N\L]V^O_d`LaGXVISSJP	R
VCPQFITOgAm8M_DG\[KNEP J!d"U#N$V%@&B'F(V)d*M+^,S-[.K/N0C1H2Z3S4Y5Z6S7I8K9O:S;V<W=H>V?\@PAKB]CHDSEJFWG?H<IUJOK=LVM@N`OSPNQKRLSLTMUEVCWYXYY]Z=[F\K]L^V_G`IaYW<XLHUI	N
ECQUFZ_S?HKWO8\T=aEJLK Q!]"O#f$A%T&T'I(R)E*S+Q,M-J.R/K0D1>2M3b4O5d6M7K8P9T:N;b<b=Q>R?]@hAHBPCLD[EOFUGUH?ILJKKLLAMWNVOIPTQYRMSaTCUXVGWNXXY>Z\[U\S]J^e_Q`UaOQMI_XRM	W
ESW:GPEPVOFGG]RG^MYKIQ G!["F#J$S%M&T'U(S)?*N+P,e-A.J/F0H1X2G3X4L5\6G7[8D9T:J;Q<S=H>Y?U@XA=BICWDNESFXGMHHI]JXK^LEM^NDOHPOQARYS=TVUEVRWSXIYUZ`[J\c]S^<_\`Ha<SRPZcSQ	B
>@RDNVBVcQWXDaHN:O>NTI I!J"X#S$S%<&M'O(L)O*N+L,G-S.C/P0[1V2M3Q485O6K7E8I9P:I;Q<M=Z>I?V@DAbBCCODfEOFRGSHMITJJKLLEMUNGOLPGQJRWSZTLUBV>WMXUYUZd[L\]]W^>_O`QaI