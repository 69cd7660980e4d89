SIMPLE  =                    T                                                  BITPIX  =                   16                                                  NAXIS   =                    2                                                  NAXIS1  =                   96                                                  NAXIS2  =                   72                                                  EXPTIME =                   60                                                  DATE-OBS= '2027-01-06T21:02:10'                                                 END                                                                                                                                                                                                                                                                                                                                                                                                                                                                                                                                                                                                                                                                                                                                                                                                                                                                                                                                                                                                                                                                                                                                                                                                                                                                                                                                                                                                                                                                                                                                                                                                                                                                                                                                                                                                                                                                                                                                                                                                                                                                                                                                                                                                                                                                                                                                                                                                             aP`N_L^W]]\D[KZPYVXFWIVSUHTNSXRiQUPRO@NXMULHKVJbIJHMGJFDESDNCUBKAJ@^?K>S=P<U;I:M9I8H7V6V5V4X3[2C1B0Y/L.[-P,C+A*X)D(T'^&B%K$<#R"U!G LPS;=JIHZL=SQXDMSRTaQP
E	K`BZKVASaU`P_N^F]N\V[ZZXYVXHWIVPUXTPSTRhQKPQORNZM>LSKIJBI]HGGTFAEBDQCSB:AJ@O?Y>E=[<X;[:U9J8A7P6S5=4T3U2H1^0Q/\.A-R,K+Z*A)Q(X'I&W%N$R#M"E!J FOWJD<CVQUUZ@PPRQHbY_G
F	mR[`OUYJaW`B_G^[]a\=[UZQYLX[WQVSUOT]STRSQ[PiOKN?MILRK]JMIXHQG9FCEJDHCLBbAQ@C??>B=C<\;c:R9H8S7K6G5E4T3N2[1R0_/g.Q-O,[+S*W)A(N'R&D%G$Q#F"@!1 HK[AIKIA[KH1@FQGDJ`NVP
K	DGaUHGA_aV`P_5^O]A\N[JZZYPXZWOVUUOTRSQRRQOPUOONZMPLZKJJNIAHOG:F^ENDQC[BOAK@L?M>Q=F<T;F:B9`8F7?6S5D4M3G2L1L0J/F.K-H,I+[*Y)J(E'I&E%]$M#O"b!^ PN\ZJ:JZ\NP^bOM]ENLTRP
E	MOVD;VJVag`W_R^K]J\R[RZEY9XCW\VKUJTUS]RUQJPKO\NCM9LEKRJRIJHKGVFDEIDOCIBSAD@L?W>4=P<Y;[:I9D8Z7P6K5W4N3Z2I1Z0R/H.V-J,d+Y*>)N(I'\&>%P$F#W"?!Z \KM?JQJ?MK\Z?WFP>OYWZF
Y	KLJPZG<BaI`Q_I^I]P\][QZIY\XRWVVEUPTIS;RIQPPEOVNRM\LIKQJ]IPHIGBFRE?DICGBXAO@g?@>O=<<O;^:R9L8Z7U6V5T4A3I2P1S0X/X.S-A,F+C*I)[(['Q&P%E$\#B"N!C JaLTOQOTLaJCNB\EPMYCOb
P	XOSRNU<]aN`A_5^U]Q\U[MZLYYXLWBVXUHTDSRRDQHPXOBNLMYLLKMJUIQHUGNFYEWDLCFB6AA@H?G>S=R<];K:B9U8;7C6O5D4P3D2]1K0Z/S.I-?,]+Q*S)M(S'Q&M%Z$`#W"S!N KCHRHcHRHCKNSW`ZM=`WEU
N	MDC?J_QXah`V_X^D]N\D[RZOYYXNWFVFU]TRSURRQ]PFOFNNMYLOKRJDINHDGVFXEODJC:BRAS@T?U>L=T<A;Z:89H8U7O6S5O4U3^2Q1U0C/P.c-D,M+D*<)O(B'D&N%T$_#W"[!G O@VNPGPNV@OG[W_TNGF^HA
W	BMMEMIFUaZ`S_P^8]L\C[>ZHYHXUW\VHUCTHSLRHQCPHO\NUMHLHK>JCILH8GgF\ETDZC[BAAR@Y?M>J=K<J;C:Q9N8G7E6Y5E4G3N2Q1C0J/K.J-M,Y+R*R)?(G'L&Q%E$P#L"E!F HaBLLJLLBaHFELPEQE@CHE
Y	>ZWS?SUMaI`S_`^]]M\E[KZAYAXAWRVDUKTSSARSQKPDORNAMALAKKJEIMH]GOFGE\DQCCBNAM@D?^>E=N<W;P:M9R8B7I6C5I4B3R2M1P0W/N.E-^,D+M*[)m(Q'G&N%W$E#F"^!J ROVTYqYTVORJ^FEWN^XN@;
R	IQcNPBMRaP`?_F^W]1\O[[ZQYEXNWBV[UbTjS~RjQbP[OBNNMELQK[JOI1HWG[FNEHDNC>BOAP@V?W>Q=M<;;T::9C8L7M6P5M4L3C2:1T0;/M.Q-W,V+P*U)N(X'V&Y%A$`#C"M!O EOdz = zdOEOMC`AYT?MWK
H	VDPQONMfaL`Y_N^F]M\M[DZNYFX\WQVoU~UvU SvQ~PoOQN\MFLNKDJMIMHFGPFRERDmCRBCAH@R?;>M=<<c;Z:Y9S8J7M6D5M4J3S2Y1Z0c/<.M-;,R+H*])L(K'C&P%P$V#Q"Y!N HS~~~~~~~SHNYQVPPXVSNK
S	FNINBHPIaP`L_J^W]7\Q[WZBYTXBWaV~WtY~Z~W~StP~OaNBMTLBKWJQI7HWGJFZEKD`CJBKAT@I?U>H=I<K;J:O9R8W7Q6W5Q4W3R2O1J0K/I.H-U,I+T*I)B(>'D&h%N$Q#D"=!G J`  ~$:& ":~ `JG=DQNhLQXJ`
Y	XIT_RcHDaP`V_G^J]P\O[OZKYKXSWeW~Z~a~ew_~V~Q~OeNSMKLKKOJOIPHJGNFPELDMCFBMAH@Q?A>V=K<V;R:@9O8K7X6Q5X4K3O2@1R0V/K.V-A,Q+H*C)T(X'H&^%H$L#O";!J LoJ!~' * % ~JoLJ;OLH^SQRAV
P	IWTZ^7LIaB`T_L^W]R\J[_ZYYFXVWyX \~f~l d~X~R OyNVMFLYK_JJIRHWGDFKEZDLCQBFAK@H?T>Q=a<L;R:N9U8N7O6I5O4N3U2N1R0L/a.Q-T,H+K*L)N(['M&h%N$Q#D"=!G J`  ~$:& ":~ `JG=DQNhWLb?L
V	ASVcOHPFaE`Q_G^J]P\O[OZKYKXSWeW~Z~a~ew_~V~Q~OeNSMKLKKOJOIPHJGGFMENDNC_BOAP@S?@>Z=O<J;Y:E9^8e7o6~5o4e3^2E1Y0J/O.Z-@,S+P*C)N(L'G&P%P$V#Q"Y!N HS~~~~~~~SHNYQVPPUVOG=
K	S>EOWZWFa=`T_A^W]7\Q[WZBYTXBWaV~WtY~Z~W~StP~OaNBMTLBKWJQI7HWGNFDENDcCTBDAI@M?T>Q=Q<_;U:O9Q8~8A7~6A4~3Q2O1U0_/Q.Q-T,M+I*C)[(I'N&Y%A$`#C"M!O EOdz = zdOEOMC`AYAMXK8
L	<IWK?]HFaF`Q_\^F]M\M[DZNYFX\WQVoU~UvU SvQ~PoOQN\MFLNKDJMIMHFGSF@EGDFCZBYA[@M?U>`=R<\;K:s9~: ;~<N9~6 3~2s1K0\/R.`-U,M+[*E)J(C'P&N%W$E#F"^!J ROVTYqYTVORJ^FEWNCJNNS
H	TYTXK>>NaB`^_G^W]1\O[[ZQYEXNWBV[UbTjS~RjQbP[OBNNMELQK[JOI1HWGPFDEUDSCJBRAK@=?Q>P=M<H;[:c:X<~BVE(@V8~4X2c1[0H/M.P-Q,=+K*K)b(X'L&Q%E$P#L"E!F HaBLLJLLBaHFELPEQ\\U[R
A	XJ\[ARNhaF``_V^]]M\E[KZAYAXAWRVDUKTSSARSQKPDORNAMALAKKJEIMH]GVFWEUDPCIBDAL@I?J>I=K<^;P:|:~>TF/JzD/:T4~2|1P0^/K.I-J,I+L*N)D(['F&N%T$_#W"[!G O@VNPGPNV@OG[W_TNaRCMD
P	JLHbJOKUaQ`B_Z^8]L\C[>ZHYHXUW\VHUCTHSLRHQCPHO\NUMHLHK>JCILH8GbFOEHD[C@B]AK@=?Q>P=M<H;[:c:X<~BVE(@V8~4X2c1[0H/M.P-Q,=+K*T)T(I';&M%Z$`#W"S!N KCHRHcHRHCKNSW`ZMVRZY]
D	OLM_TNNTa6`I_B^D]N\D[RZOYYXNWFVFU]TRSURRQ]PFOFNNMYLOKRJDINHDGNFhEQDVCABKA[@M?U>`=R<\;K:s9~: ;~<N9~6 3~2s1K0\/R.`-U,M+[*K)M(J'H&P%E$\#B"N!C JaLTOQOTLaJCNB\EPOP[Z>
X	HCVAFKIFaE`O_Q^U]Q\U[MZLYYXLWBVXUHTDSRRDQHPXOBNLMYLLKMJUIQHUG=FBEPDECDBNAI@M?T>Q=Q<_;U:O9Q8~8A7~6A4~3Q2O1U0_/Q.Q-T,M+I*M)Y(e'@&>%P$F#W"?!Z \KM?JQJ?MK\Z?WFP>^_F\H
X	bKBP`QmKaK`K_R^I]P\][QZIY\XRWVVEUPTIS;RIQPPEOVNRM\LIKQJ]IPHIGYFRESDACIBBAP@S?@>Z=O<J;Y:E9^8e7o6~5o4e3^2E1Y0J/O.Z-@,S+P*S)H(E'X&E%]$M#O"b!^ PN\ZJ:JZ\NP^bOM]EDT@PM
I	9P>MO^KUaS`R_N^K]J\R[RZEY9XCW\VKUJTUS]RUQJPKO\NCM9LEKRJRIJHKGHFRELDaCQBFAK@H?T>Q=a<L;R:N9U8N7O6I5O4N3U2N1R0L/a.Q-T,H+K*I)<(Y'I&D%G$Q#F"@!1 HK[AIKIA[KH1@FQGDNMMT^
E	TZ<WODOHaD`Q_O^O]A\N[JZZYPXZWOVUUOTRSQRRQOPUOONZMPLZKJJNIAHOGPFJEZDWCBBTAH@Q?A>V=K<V;R:@9O8K7X6Q5X4K3O2@1R0V/K.V-A,Q+H*S)_(Y'A&N%@$a#B"K!B \QL1FHDKEe[TOXNB[UCIRR
W	OFJ>7=PBaZ`@_D^H][\X[MZQYSX]WLVPUTT;SJROQXPTOVNJMHLQKQJWINHGGSFIEZDMCFB2AT@I?U>H=I<K;J:O9R8W7Q6W5Q4W3R2O1J0K/I.H-U,I+T*G)J(G'L&W%M$P#E"Q!U PCR3PFSKQ?N7eRWc\IPKR8
9	GPHUVUGHaY`e_X^T]Q\L[DZKYIX?W]VOUKTRSNR@Q`PkOONJMcLLKaJAIJHVGNFLEaDDCBBGAH@R?;>M=<<c;Z:Y9S8J7M6D5M4J3S2Y1Z0c/<.M-;,R+H*X)R(e'R&A%[$^#U"_!R :NQXUQ[<?LQQQGQAYKT<V;
Z	HFG[NW9Aa<`P_h^C]I\[[TZVYJXKW>VMURTWSHROQVPCO\NLMNL>K[JFIMHUGOF?EVDRCQBIAP@V?W>Q=M<;;T::9C8L7M6P5M4L3C2:1T0;/M.Q-W,V+P*Q)X(W'I&F%H$P#K"K!Y MDTBMYO\@Z=Z\KNEUR[U[Y
@	TZUTFIAUaW`Y_X^G]Y\H[ZZRYIXFWMV>UPTJS?RAQ^PROONHMYL\KYJ[IYHBGEFNEGDXCIBQAM@D?^>E=N<W;P:M9R8B7I6C5I4B3R2M1P0W/N.E-^,D+M*H)S(E'I&P%E$O#Y"J!M EB>X^JJS@POYOS]NEH?UDM
I	[?W`=N\YaN`V_W^S]c\P[HZYY^X^W]VUUOTUSYR\QSPQOJNXMNLTK=JEIXHcGTFJEJDSCSBWAR@Y?M>J=K<J;C:Q9N8G7E6Y5E4G3N2Q1C0J/K.J-M,Y+R*R)U(M'<&A%Y$k#S"N!Q K>RSRLQRKLSXUKUXSLKRQL
R	SRVK;WPEaQ`V_V^A]?\U[CZUYDXCWFVRUFTNS_RNQ[PGOCNXMZLPKBJ=IAHHGLFSEQDbCCBPAS@`?L>S=F<F;V:E9N8L7N6F5P4M3K2i1O0Y/V.>-M,d+D*Z)O(U'S&@%N$J#K"Q!m ADMDM\M@[N:SJGJS:N[@M\
M	DMVUU@VZa\`C_J^Q]O\H[MZOYEXKW\VKUETmSMRCQNPDOONCMHL\K[JDIEHGGQFKEVDPCmBVAO@T?\>[=:<>;\:C9P8N7V6<5J4G3K2S1E0W/W.S-R,J+[*V)X(O'G&V%J$K#O"N!Q WFXTYZHSYDdNRSRNdDYSHZ
Y	TXVWcIH\aR`P_O^^]E\;[VZ>YRXPWOVRUXTFSIRWQ]PAOINTMKLFKRJHIRHKGTFOEeD?CTBBAX@N?A>H=L<M;]:I9]8S7A6l5G4I3]2E1\0O/E.I-T,M+V*H)G(K'X&V%G$M#K"D!X :aKN>W[IV\ILMOMLI\VI[W
>	NK<L^MLVaB`U_I^R]N\N[XZJYLXSWPV7UZTHSORKQJPOOANRMZLJK^J\I9HVGGFEEHDHCUBFAW@L?[><=G<E;S:T9d8J7\6R5I4E3E2T1C0@/U.Z-R,K+K*Q)L(]'H&Q%@$R#G"E!O PWOG:QZHPO??SGS??OPHZQ
:	GODgYJCMaL`[_T^B]D\R[IZ^Y^XLW_VVUSTESORPQOPEOWNOMQLRKFJRIQHOGWFEEODPCOBEAS@V?P>L=M<Y;G:S9C8H7=6M5H4K3b2R1E0G/N.K-V,B+N*T)^(K'K&b%J$Z#@"O!S C[ENXHDVQVQ[]?][QVQVDH
X	NEINQU\VaJ`R_G^7]V\V[RZLYEXDWPV?UKT?SKRTQEPROONVMJL;KTJ;IJHVGOFREEDTCKB?AK@??T>A=^<Z;H:U9P8S7[6L5L4P3G2Q170O/O.G-7,G+M*W)\(M'F&I%T$N#W"R!X FOMMQ[FQ\SOVDWDVOS\QF[
Q	MMNGOI?PaQ`R_V^K]6\U[XZFYOXBWJVIUZTSSLRWQHPHOVNIMFLJKNJJIFHIGVFHEHDWCLBSAZ@I?X>N=\<N;B:T9L8H7B6P5I4b3I2_1?0C/W.W-`,K+B*O)A(J'9&K%X$I#\"L!O K]QTKVUU[WXbhvhbXW[UUV
K	TQRCFZOUaE`U_V^H]L\I[8Z\YgXHWRVCUHTYSMRAQFPHOSNKM^LNKFJNI^HKGSFHEFDACMBYAH@C?I>X=S<P;B:W9J8I7O6R5Q4V3W2Z1C0S/@.I-A,G+X*M)V(D'H&C%L$L#M"M!= J?LILR_OIWa~ . ~aWIO_R
L	ILbKJ^`ZaT`S_M^d]]\F[_ZGYPXSWWV?UMTfS\RQQVPAO[NMMKLJKGJJIKHMG[FAEVDQC\BfAM@??P>Z=Z<@;L:I9G8>7]6C5a4G3F2J1N0?/F.d-P,N+P*K)G(\'L&K%Y$I#U"V!J HTZCH]MFVir_! !_riVFM]
H	CZOOBLMCaY`F_L^N]I\Y[EZIYEXHWJVUUDTPSYRAQZPGORNKM]LMKFJMI]HKGRFGEZDACYBPAD@U?=>S=N<T;S:D9R8W7M6F5@4B3V2L1V0P/O.S-S,Q+V*I)Z(G'J&G%2$W#S"L!U FINQNT@VG]   [   ]GV@T
N	QN[CK>C:aK`O_T^S]<\Y[RZMYUXSWPVPUOTSSIRGQ=PRONNPMBLQKYJQIBHPGNFRE=DGCIBSAO@P?N>O=B<H;V:R9T8I7R6[5U4e3S2M1Q0^/E.W-L,S+[*O)K(H'X&N%`$M#H"T!J @^[CCQ>XR[  W~W  [RX>Q
C	C[TBWL@IaQ`S_W^Q]J\J[EZ:YZX`WNVEU@TIS]R7QRPKONNOMXLhKnJhIXHOGNFKERD7C]BIA@@E?Y>I=@<K;V:W9W8Y7I6D5M4W3P2M1L0S/B.I-E,c+K*R)N(T'K&B%Z$O#Q"M!_ FYNQNT@VG]   [   ]GV@T
N	QN^<FMFPa@`N_I^Y][\X[XZMY_XGWPVZUHTOSHRXQ9P^OQNqM~MkL~KkI~HqGQF^E9DXCHBOAH@Z?X>L=N<T;G:O9?8C7F6Q5]4P3F2N1?0[/F.=-^,6+X*B)a(9'd&H%L$J#E"R!V MNZCH]MFVir_! !_riVFM]
H	CZTJP>?NaZ`K_L^O]G\E[MZ`YcXRW@VgU\TJSKRIQZPjOVN~OMQ:R O:KMH~GVFjEZDICKBJA\@g?M>:=R<W;i:\9S8G7Z6J5K4>3E2R1Q0V/R.J-R,V+Q*R)E(>'K&J%Z$G#S"L!D ^HLILR_OIWa~ . ~aWIO_R
L	ILDZIQS_aI`C_S^K]M\C[LZBYTXJWPVYUOT[SMRHQTPYOrO_RUXy\ VyNUI_GrFYETDHCMB[AO@Y?Z>F=N<F;X:>9]8L7?6R5A4I3N2D1N0K/E.^-E,K+N*D)N(I'A&R%?$L#]"F!Q YDQTKVUU[WXbhvhbXW[UUV
K	TQaVEcNSaG`J_R^N]O\V[JZQY]XOWJVYUTT@SQRIQMPROyP T ] a~[ P J GyFREMDICQB@AT@Y?H>_=W<R;G:B9W8=7J6O5L4M3U2V1O0U/P.D-P,U+O*V)U(M'L&O%J$=#W"R!C TXMMQ[FQ\SOVDWDVOS\QF[
Q	MMKNR\NEaT`O_W^I]P\N[CZGYCXVWYVYUOT[SMRHQTPYOrO_RUXy\ VyNUI_GrFYETDHCMB[AO@Y?X>M=E<U;i:X9R8S7T6C5;4I3P2R1N0W/D.`-D,W+N*R)P(I';&C%T$S#R"I!V Z\ENXHDVQVQ[]?][QVQVDH
X	NEAFGYTSaO`S_N^J]J\L[MZ@YHXfWIVgU\TJSKRIQZPjOVN~OMQ:R O:KMH~GVFjEZDICKBJA\@g?S>D=R<G;Q:K9T8I7N6E5E4U3L2E1C0X/_.M-_,X+C*E)L(U'E&E%N$I#T"\!_ BIOG:QZHPO??SGS??OPHZQ
:	GOEPSLPSaM`P_T^S]E\B[FZTYLXSWNVZUHTOSHRXQ9P^OQNqM~MkL~KkI~HqGQF^E9DXCHBOAH@Z?M>Z=T<I;B:M9K8[7I6C5O4N3[2A1X0_/K.V-K,_+X*A)[(N'O&C%I$[#K"Q!V ALKN>W[IV\ILMOMLI\VI[W
>	NKFLLWK_aA`T_@^O]H\Q[MZLYTXeWIVEU@TIS]R7QRPKONNOMXLhKnJhIXHOGNFKERD7C]BIA@@E?<>S==<K;c:L9N8J7I6N5U4W3C2E1E0S/L.`-L,S+E*E)C(W'U&N%I$J#N"K!W @IXTYZHSYDdNRSRNdDYSHZ
Y	TXIPDDLga_`Z_T^M]O\Q[OZdYTXIWAVPUOTSSIRGQ=PRONNPMBLQKYJQIBHPGNFRE=DGCIBSAO@P?^>J=d<V;E:G9D8L7L6d5@4E3c2K1\0a/l.m-l,a+\*K)c(E'@&d%L$L#D"S!D c\MDM\M@[N:SJGJS:N[@M\
M	DMQCPCL]aZ`\_O^K]H\M[LZDY[XEWTVUUDTPSYRAQZPGORNKM]LMKFJMI]HKGRFGEZDACYBPAD@U?F>:=C<K;Y:F9N8A7]6]5H4I3J2M1Y0~04/~.4,~+Y*M)J(I'H&]%]$A#N"Q!Z D\RSRLQRKLSXUKUXSLKRQL
R	SRQKKUC>aV`H_O^F]O\U[TZOY\XAWKV?UMTfS\RQQVPAO[NMMKLJKGJJIKHMG[FAEVDQC\BfAM@??F>T=I<[;V:Y9J8@796O5K4J3Z2^1~2 3N3~1N. +~*^)Z(J'K&O%9$@#J"P!I ZOGLRFV\JNmQTOZ]e=XXK[
K	I]F[NEIdaS`>_Q^R]R\T[GZUYIXVWOVCUHTYSMRAQFPHOSNKM^LNKFJNI^HKGSFHEFDACMBYAH@C?O><=M<F;[:S9N8U7<6J5R4Y3_2d2%4,9+;~7+0,,%*d)_(Y'R&J%<$U#N"V!J [LL@i_[WKFALNWQ]YQNhO<
Q	KT?YJHLTaQ`R_M^A]B\Q[WZQYfXRWSVIUZTSSLRWQHPHOVNIMFLJKNJJIFHIGVFHEHDWCLBSAZ@I?Q>?=J<>;J:Q9I8K7B6B5@4G3S2o2~5~<~@2:~1~,~*o)S(G'@&B%B$K#I"O!D EI[WPR_TKZ=YQGE][QVNQP
H	WV5QOSPJaK`K_Z^F]Z\P[VZWYKXUWKV?UKT?SKRTQEPROONVMJL;KTJ;IJHVGOFREEDTCKB?AK@??P>U=N<D;S:@9N8U7<6J5R4Y3_2d2%4,9+;~7+0,,%*d)_(Y'R&J%<$U#N"D!Z JGIcVECGJOPPRCGAWO:JDB
J	MRSBFWWLaC`__O^?]>\K[IZWYNXNWCVVUSTESORPQOPEOWNOMQLRKFJRIQHOGWFEEODPCOBEAS@V?K>J=T<R;Q:@9J8@796O5K4J3Z2^1~2 3N3~1N. +~*^)Z(J'K&O%9$@#J"L!G ]VOO]>ID?RMcJT@QMAG>IC
`	USMJAGF8aZ`Y_G^S]P\Y[GZJYRXWW7VKUQTHSDRQQ>P@O]NJM]LJKUJFIRHFG>F<E@DJCIBUAV@J?J>U=G<X;>:R9N8A7]6]5H4I3J2M1Y0~04/~.4,~+Y*M)J(I'H&]%]$A#N"]!Q JLQPISHUSZKTZDQLA_THmG
B	SQKKSUCeaT`D_I^?]L\_[:ZTYUXOWRVOUSTFSXR@QNPTOCNMMPL<KJJ\IBHGGIF:EIDKCLBaA<@L?T>C=L<S;G:H9D8L7L6d5@4E3c2K1\0a/l.m-l,a+\*K)c(E'@&d%L$L#D"E!M PZKOXJIN6KBYjYAE[UZDR6
M	OWcRLMF;a9`J_P^O]E\][GZLYLXOWOVbUBTKSQROQKPVOQN;M;LSK?JQIBHSGOFNESDICXBLAZ@W?B>>=E<U;::Z9N8J7I6N5U4W3C2E1E0S/L.`-L,S+E*E)C(W'U&N%I$J#N"R!\ FIPFJDRS<S;2J@RFYKMURH
B	L[RIUNRQa<`W_H^H]U\I[VZXYcXUWEVHUAT[SURRQJP:ORN1MJL9K_JKIDHGG>FSE[D]CVB]AG@c?I>==R<E;R:S9K8[7I6C5O4N3[2A1X0_/K.V-K,_+X*A)[(N'O&C%I$[#K"S!Q H`c\BJG?\IMDI]L\PMVSB<
N	@VDU@JWPaC`U_E^W]E\J[MZ@YQXCWPV_UQTQSMRKQGPGOINVMULOKRJAIJHYGXFVEDDXCPBNAQ@e?\>e=L<L;C:K9T8I7N6E5E4U3L2E1C0X/_.M-_,X+C*E)L(U'E&E%N$I#T"P!> >MHVVVFdWK=KLFJRUUHX?D
M	GFTDRf]Oa]`S_G^R]W\M[PZUY[XHWPVPU>TKSXRXQVPYOANWMGLWKSJTIYHFGZFME8DICHBIAI@L??>U=O<V;I:W9R8S7T6C5;4I3P2R1N0W/D.`-D,W+N*R)P(I';&C%T$S#R"]!f KMQdPMPRO[TEaXHEY?MbIb
O	Hg_<eSYLaP`\_N^\]R\L[^Z^Y2XZW=VNUMT:S`RDQVPFOANXM@L?KNJXIYHaGUF;EQDOCXBEAP@Q?^>R=N<Q;c:C9W8=7J6O5L4M3U2V1O0U/P.D-P,U+O*V)U(M'L&O%J$=#W":!U SQ]QMQUV`]BWVGSOYDdGBT
V	eGeQAONPaP`D_R^O]^\<[KZQYIXOWUVVUJT5SNRLQ2PUOONIMGLOK?JIIJHWGbF]EIDSCOBWAZ@J?_>Q=X<J;D:P9]8L7?6R5A4I3N2D1N0K/E.^-E,K+N*D)N(I'A&R%?$L#]"O!H JWY9INQ=O9WH[NNZOSOLKC
_	:][UIPOLaM`J_M^F]D\@[EZXYDXRWCVXUMTGSIRRQVP_O\NJMOLOK\JMIgHDGAFLETDICABXAP@I?C>U=Q<Z;b:C9S8G7Z6J5K4>3E2R1Q0V/R.J-R,V+Q*R)E(>'K&J%Z$G#S"R!T h\W]PVEDAQA?QAGSYIRATC
O	J<dEHL@UaS`I_=^G]b\][CZFYHX\WRVJUIT`SWRPQ@PJOPNKMMLhKOJZIKHFG[FMEaDYCVBTAI@R?V>D=[<?;G:A9V8J776D5L4\3O2H1U0Q/N.T-F,K+F*D)O(R'V&`%O$K#V"K!P RUK\SImaSOTQVXUMWQSWVa
V	SXMH<_AKak`V_G^B]P\T[;ZWYGXLW`V_URTFSKREQKPUOCNIMKLHKWJLIEHJGBFIEIDVCWBUAU@C?E>N=G<D;J:Q9^8G7J6E5[4A3H2J1a0I/U.R-B,T+@*H)E(D'a&E%S$Y#H"Z!U Y\Q5][IY@\\LZYOG_IYWF>
T	HIbAKE\RaW`T_O^P]W\A[VZGYWXWWAVNUZTKSWReQRP\ONNRMGL?KVJXIMHOGOFVE_DGCZBBA]@L?S>S=K<];F:K9J8C7T6O5O4>3e2E1>0Z/V.Y-F,K+L*U)L(Z'I&a%\$V#a"L!K NH`cI`MHNPISEMYJRLN>V<
G	R>FLDF@^aV`__A^I]N\G[IZMYIXRWTVQUETPSIRXQCP]ORNSMPLPKQJLITHdGQFFECDTC=BDA`@N?B>Y=N<O;G:R9O8N7]6M5T4V3T2D1Y0D/K.T-W,M+Z*P)M(Q'Q&Z%d$U#M"K!Q WVK9LSTKITS:HSaVVULKOJ
P	@GGP<HKQaL`Z_M^S]K\Q[MZGYbX@W=VXUHTHSIR=QTPRO\NKMELKKWJ\IJHTGUFOEODHCFBPAi@]?E>K=W<Q;[:49Z8[7X6S5P4S3H2Z1[0G/D.R-X,>+G*U)[(V'?&K%T$Q#d"R!Q ^QJMVOPRWKA8SXMKIQVP^>
L	XPW@I1PT