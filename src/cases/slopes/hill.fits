SIMPLE  =                    T                                                  BITPIX  =                   16                                                  NAXIS   =                    2                                                  NAXIS1  =                   96                                                  NAXIS2  =                   72                                                  EXPTIME =                   60                                                  DATE-OBS= '2027-01-06T21:00:00'                                                 END                                                                                                                                                                                                                                                                                                                                                                                                                                                                                                                                                                                                                                                                                                                                                                                                                                                                                                                                                                                                                                                                                                                                                                                                                                                                                                                                                                                                                                                                                                                                                                                                                                                                                                                                                                                                                                                                                                                                                                                                                                                                                                                                                                                                                                                                                                                                                                                                             DMNRU3CVV=PFFFLOOG`DHWXSMPPZSQWUWOkUHGNgMPOEHAJXSRV^@X`JUUJQQTTQYV[H>VZ[KI<IKWJOEOXDELPTJEMVKCYf^IPIS^OPI\KFIASBOLX`SacGW>UG9UN9LIFOO[ZQOHVS?NI]SAMJaLRNJNYR`PLMLIWGkQCZQN9TF?_K<YISQJTJMVVQ\>]GCRGA_JSP>SJFRORZL>GMUVVKWQJDKSZDQLVeLQ6KK[M7KSZK\K\UGI[QXdWMXHXTCWUYBTLEPRE]CQLIQbKRaLE=KJX[AFVGTVJECKCTJM`AEW6ST9BISWSLNEaQOE[Y`UDQCMMLbFWGNNP9ZKG?OSO^DUIZP@bKc[@AY[e[YA@[cKb@PZOUHNWISW9YRW[9OFTSRIUESM?>T>YRVQCH]CHMLM_M^BOUVTPZUAPMIMW]DSTSHTSDQBSWSRLX\SO^\VOS\a\a\SOV\^OS\XV?UKM^JEJXYSDPK[IV\KB6VENPDK^KDPNEV6BK\VIHLWPMLZMM7PNGQHLPEP=<:VVLTQDR?PCXELRMHJOGMFBFMGOJHMRLEXPENJYJLROWXXSU<Y>dW7WL;dO]FJDJF]Od;LW7WdDAPCODLNILOS^VZL]NYEG<fhH[AQHU\?NNNI_OMYLNPJXJPNLYMO_INNUR^GLM^WGcRWS;_UQG8LIf\NT\SFJFS\TN\fIL8GV`TXbY^dLOHOMKTMQBZJGJIGcGWUH^=EIHaXLSGXFWFHZHFWFXGSLXaHKOSYMVID@MQOL[LFD]HZCUIQWNDQ[QDNWQIUCZH]U_U;PQLLfHOC`RX[]_][XR`COHfLLLTdKZW@G@MO_MIPfPIM_OM@G@WZDL\OUSVZTRLRMM	K	I	U	?	F	F	\	J	T	M	Z	S	C	V	\	V	C	S	Z	M	T	J	\	F	F	?	[	Q	H	Q	S	P	i	W	P	P	W	@	O	O	Q	e	V	M	V	e	Q	O	O	@	W	P	P	W	i	R	S	I	^	H	a	H	T	T	O	K	F	P	W	Y	a	Y	W	P	F	K	O	T	T	H	a	H	G	H	\	[	C	Q	:	F	W	M	U	K	L	?
C
Z
O
K
I
R
M
L
L
R
R
V
X
Q
X
Q
X
V
R
R
L
L
M
R
I
K
U
V
F
f
G
Q
F
R
Q
U
9
M
5
S
5
X
>
J
>
X
5
S
5
M
9
U
Q
R
F
M
H
V
;
M
N
U
F
T
O
P
O
I
S
K
R
K
S
I
O
P
O
T
F
U
N
M
O
V
R
=
8
\
P
R
c
U
P
T
H
IcP=KW:H7cS;MAEHEAM;Sc7H:WK7BdJWTRU]`NKXKII]I]IIKXKN`]UR[=OMMQ_XTS@FY~   ~YF@STX_QMbeUNaIMS\dO>HLI]MWNXXLSI3@YrsrY@3ISLXXNWCBL[MSJMIZD]=S[L>\>L[S=]DZIMJ_OZILK`FOJH_~X   X~_HJOF`KLXQC;I[[RNOXOHWUPOL]\JRZL\a~D~D~a\LZRJ\]LL5ZNVQMJJG>NEEOTFNFTOEEN>GJJMPGWdQ[E``WDm   ~   mDW``E[Q;TI\OFPDOQ<XE?WXNSEZP>PJK~ ~a~ ~KJP>PZESDU;QLJI@JIJSZQQQMGMQQQZSJIJ@I\IWI[g5GW\Ag  ~ ~  gA\WG5g[N^=NUMPWS4KQX>DK^MTFOTF9dG~~~~~Gd9FTOFTMTW=O_QPB=LLTAbJGkwkGJbATLL=BPVWO`Q[E``WDm   ~   mDW``E[QPMDDFLSBLQ]NPOOPR\N=HJG__~O~%2~O~__GJH=N\Of>=YKXLAKFMSZa~?h?~aZSMFKALXJU>VLK`FOJH_~X   X~_HJOF`KLNa_?GTKNm1PJ9FGMaMTFOTF9dG~~ ~~~Gd9FTOFTM?F@IMOKQWFMJL_~~A~A~~_LJMFWQK?`PFMQ_XTS@FY~   ~YF@STX_QMIMVFXG]_=DLFKVKjPSEZP>PJK~ ~a~ ~KJP>PZESNYINEDQNLJQI^b)K]  ]K)b^IQJLNQKUD=MNUFTOPOISKRKSIOPOTFUNMJNTTQI^gOIHIOA[K^L]\JRZL\a~D~D~a\LZRJ\]LR`@[JCQGWRJPNza~! & ! ~azNPJRWGQ7]JbHaHTTOKFPWYaYWPFKOTTHaH8@TDJ`YITUYZ]?PVMWNXXLSI3@YrsrY@3ISLXXNWhFUGPdQNLJQI^b)K]" ]K)b^IQJLNQcJ[RZW@G@MO_MIPfPIM_OM@G@WZO>QFWF[NbPNTLM\KGKW:H7cS;MAEHEAM;Sc7H:WKXMKYPQKQWFMJL_~~A~A~~_LJMFWQK=Y_HHaXLSGXFWFHZHFWFXGSLXaH[WQ[FgMGWLJ^NNdFBKIRMLLRRVXQXQXVRRLLMRIKS<UTV\XLAKFMSZa~?h?~aZSMFKALXWVGUNNI_OMYLNPJXJPNLYMO_INNCXQYNF[MNZONLTEKB?FF\JTMZSCV\VCSZMTJ\FF?WHG[OIPB=LLTAbJGkwkGJbATLL=BPGHVXXELRMHJOGMFBFMGOJHMRLEX[FOFORYZSUH;IHM<Y]HZCUIQWNDQ[QDNWQIUCZH]]Z?NWQI@JIJSZQQQMGMQQQZSJIJ@I\WYCX\SO^\VOS\a\a\SOV\^OS\XOSQ@BA^N\IHN\WHLNG8LIf\NT\SFJFS\TN\fIL8G[PCQB^MJJG>NEEOTFNFTOEEN>GJJMI[KIZP@bKc[@AY[e[YA@[cKb@PZ?L\NEUNLIZHMLNHPTdW7WL;dO]FJDJF]Od;LW7WdS?RVXWJMIZD]=S[L>\>L[S=]DZIMJ[YH?KP]YEL`GNT@F\ROVAWPQ\JJFLEIHDNEME[RQSIcNV\KB6VENPDK^KDPNEV6BK\VUNJ^L^RU]`NKXKII]I]IIKXKN`]URZVP_\QGENA^QSKPVVWEJYTZQHK`OIOQ8RRNUXQLUROUHNWMPTL:HQXeMRNUHMSBD^NPPJCPPWFRQU9M5S5X>J>X5S5M9UQRF[JUMOCa?NRKPDXVV\7FJ]HNCNL;OZJT9T@FVYNP=PVUAMA[cSOWQFKYRMKCCMGXRPETIFFWHBiWPPW@OOQeVMVeQOO@WPPWiMWMKJPRgVK@ZGYJ<;QRSVE^FIDGFLQHWW\MMTWa@I@O[<>PDMFP2OK<\H]fMGVcGNOZEXUVT`LLfHOC`RX[]_][XR`COHfLLHYOFNYPRHh[`HcAMK\XIJUabT\ZX\TZ\A`DMfQHBHT[S[XNJMRLEDLN^HS_ZUHRLN^a]MLBBZXXSMKVXF>CSLHHQVI?XZPNNNYRSKEXBLFIN?CYXRGZS?_TYO[IXPFTN]PB_MAOMQRELHYSUE\GYCWK:KTK`g]ENPNYT5SaVNVEG^@BOWIFOTEaWB`=OJ\XCSKK?@VYHWJRLQRWEFYOR]L^QEE`dNONIZODSJbPJWQFTAmKFY7V?DZSGWJSDcUXNIQdLBREQKEXOLF[ITCLLNE\IKS?fX=RT[TINX?MIY<K@CKRU8WE1RRM`M]JIQRaK\H[f\UZX=DXP8JQ:QY[URRIW@FZROODPSVSCMRKCNN`YGLHSV@XZHMfW]UYFLLTLG^NYI[Q?^RKPO8jKJIGWOMO2N\SVTPCFUaFXgbNOHJJED?W7LNT^RDKSSY[RBIUKN^K?NVDCWOGJJQDC>AAS]S=FU>KJKe[YVJSLQEH[ZOWZ>CUNVRLUSQDJK><S]><KX?@UMX?HAdQR@IO?HNNNXKB_KFGOW1YG\ATQTA\GY1WOGFKA;<[SUNZOTME`ZSXHNOSUNDUYTQTLWCNBYXWPLY]WL>CLVSHYBQ;X=GQ_THQ1`QAO_HYJEPRK9Pb@NIBV[GPGPG[VBIN@bP9OUWJRNFcK?OGQLUGDITLHSQLMEBcM;QWE]<PRcRMQXQVRRZIQXHIDZ]HSA=KQIWXTYU@G[TAOK>PSDWJYUGE_EGUYJWDSP>KT;UNKF2IWTRBlWA[PHXHDSZTBEAXWI`PJWPSXKKKRRVRRKKKXSPWJPVJ\VEXVRb?LEUJ][CP^\EIWTEMRML3M3LMRMETWIE\bPIQJW?XFOPUZHRMaPRLMU>G@mMCKQUNU_LNK>N^`N[N`^N>KNL_UNAR9RT_FO_ZRQRLWNRFDIJA^]e\OSUHRHUSO\e]^AJIRWNMHHF8I[]TKYNYPHOP`PKJFVHJZcKJKIZHWOKSCSUSCSKOWHZIKJLWIQO?UIPGY`\LOEBPZGJTONRK\KG`E`GK\KRNOTJGVRYOFXMZNH`YIY`HNZMXFOYRSXXHQVISYQF^NLPVWKGKWVPLN^FQYSHUAJMFCZS\PWDUKNPDFVBDTRRRVNFPJPFNVRRRTDBV\QPIMV4TBcFWFWFcBT4VMIPQMJECJPTBLTS_=GHF7ASA7FHG=_STLBV]UNHFK<QNOEKSK8@?IRWPHOLRTSQTjTQSTRLOHPWRTR=MLJC:C]U5[5U]C:CJLM=RXVJHRMCQVfHVUOIVURFRUVIOUVHfVQOJ?TMVPOMJTY\IUWHN^1YENNTJ@h~+~+~h@JTNNEY1QI@[IWJ^M\PJaJP\M^JWI[@IkU\KJGSLWOMSNAHIHQOQHIHANSMOWLMQP<PXWI?TQO7IZRR^Y[CYBOB[R~ y y ~R[BOBYC[KHAVGOOhHM4FXF4MHhOOGVAHMZNAHDFNO9YO\bDQZVhVZQDb\OY9ONMLVUUAKXHB@LNCC;QEHG@JDT5Ir+~ "~ ~+rI5TDJ@GIS^\;aNQFEAGNGAEFQNa;\^SKY_Hb]UJOXSS<ME_~ @ ~_EM<SSXOJFDEcMMTEF@LT]]DNGIRNLD>GENhl !~' !~ lhNEG>DLNOKUVPCEH[GDOXODG[HECPVUKZOCHBSXKFIE;K[D~}QzQ}~D[K;EIFKIK]DAQMVPOMFP`JNLJKG@JDT5Ir+~  ~ ~+rI5TDJ@GVR]TNU>KKP_]h]_PKK>UNT]RP\WESZU]GGRNG;^ ] ~ ] ^;GNRGG]HMGGDEDMJPAFXA[TDSU[CYBOB[R~ y y ~R[BOBYC[D@VcJUMK[R~ P ~R[KMUJcV@KJ[`BF^SRHOYNNl l~{~l lNNYOHRSNH??EAOZDOJUccHI\MJ1YENNTJ@h~+~+~h@JTNNEY1VPNS8OTm[~~~~~~~[mTO8SNPFROQ]\O]GGRNG;^ ] ~ ] ^;GNRGG]MEFIZGAPMNSRVOSV<KLRWPHOLRTSQTjTQSTRLOHPWR?N?MI^HIh ~~ ~~ hIH^IM?NYFEObUXKFIE;K[D~}QzQ}~D[K;EIFK@YMYOXGNVDHMUXPQHkZVBDTRRRVNFPJPFNVRRRTDBVQLEUOFKElD ~ ~ DlEKFOUELTNR8SLRJOXSS<ME_~ @ ~_EM<SSXOJMJQPOH@QQOZAIUWS^RWGJTONRK\KG`E`GK\KRNOTJG^N?MI^HIh ~~ ~~ hIH^IM?NROFLcOINO9YO\bDQZVhVZQDb\OY9ONVCIS\VKLMLYM`OEPA@WIJA^]e\OSUHRHUSO\e]^AJICPNS8OTm[~~~~~~~[mTO8SNPLUMR8;@LWOMSNAHIHQOQHIHANSMOWLTO^CX\GHUMQKHBHWRDH\EIWTEMRML3M3LMRMETWIE\R@VcJUMK[R~ P ~R[KMUJcV@TGh[GV_QVfHVUOIVURFRUVIOUVHfVQ_RU>
R
]
R
[
W
S
D
K
B
O
@
U
V
9
I
K
>
P
S
D
W
J
Y
U
G
E
_
E
G
U
Y
J
W
D
S
P
>
K
=
R
]
T
N
U
>
K
K
P
_
]
h
]
_
P
K
K
>
U
N
T
]
R
I
C
W
B
D
F
Q
B
L
T
S
_
=
G
H
F
7
A
S
A
7
F
H
G
=
_
S
T
L
B
C
E
R
V	Q	V	W	M	J	e	]	c	S	D	K	E	K	N	6	9	P	b	@	N	I	B	V	[	G	P	G	P	G	[	V	B	I	N	@	b	P	9	M	K	U	V	P	C	E	H	[	G	D	O	X	O	D	G	[	H	E	C	P	V	U	K	F	J	P	X	W	d	a	S	Y	Q	F	^	N	L	P	V	W	K	G	K	W	V	P	L	N	^	F	Q	Y	S	F	M	P	_AJUC:G[PVThAIJ=KFGOW1YG\ATQTA\GY1WOGFKLS^\;aNQFEAGNGAEFQNa;\^SFQS8OUOJKIZHWOKSCSUSCSKOWHZIKJFWmZR^KJR\YWYSOCWHJWKUFQ]QN[@PGHMTVDIcRHBYWHAVGOOhHM4FXF4MHhOOGVAHNOF=THPNU_LNK>N^`N[N`^N>KNL_UNLcLIKI?OLNVQXIW=ESeHQFYZGDRPOaD1DTMWLK;PJKPI@[IWJ^M\PJaJP\M^JWI[@IW^\U<^RPJWPSXKKKRRVRRKKKXSPWJP=KAN^T[SONEkTAGLZXHEI?IH@KYQNLSHX<KmB`XYNcLR=MLJC:C]U5[5U]C:CJLM=R;GHHIKNPAYWH;T=RRDcKEATZOVWXRQQPZGIQYGOIISU^5?XW`RX:UgNGKU:HO?PTRJ>HYM\B\QPIMV4TBcFWFWFcBT4VMIPQX@EVSAHZGN`NHTD`MI[T[DDGLHIHXWOVS[MUYVIMVDOP8MVCfRCVFPJPNR5HDCH[LFXFFRL_>RYOFXMZNH`YIY`HNZMXFOYRSJVS?PKR_LMQ_T>_RRTJHYMHANGEVMN\[U:CBIZEYH_NDJBeKSIUHHi][@RNU^VSIRBZP[XIXA\HMJB_UN=EIMY>UO]FMJeEDEMCGBLIITPUQZIVPLKO@OXXFIRITJZX[I\LCNDGY\LTGQIWZM>eOKH9A1VZFV\Dg\BZ?AhYRWAa]S>DUZ_JG\>XLEQSEP<:TTOU_GJH1IMMQGP?JLS^ZEHHOOZNa[WTJRN7cZJEXYN[<PjVFQPVFXIXYGDOUPhKYVK@IKXVOPBQcFUFbPOXVRN<VO\aHDXUNEVSWFGNGMQZJC[>]=PMQULF[XM]NUWNTEN]KTGJ`OLTM<XU?T[QM9PFZ]MNLAJHYBCYVV?LEWROR]QWKMGHT=`CSRMNNY?IGNML^JdPO]OHAHiSW:WVORRPH8ACIQPJVRDXGMUAD=R]?OVQVHOUSOQ=LDRCQL;ZNJXIWRPJ[_RSWKJW>`RLDLKKDM`QBZ@VYRPYRYhLdWKQQdQQEURYPV[OYAQL@TPZTKTZXVQ^HASBRLHXVLQ>NXSST?YTCV=Q\NBYKSTMXYVRJM[>Fe@F]ROOM?DVJL@BHO@VWI?WN\OIRGRJSPVgEOUXQNGUONLQ8>RKPVPFIELJKIMcMKBMPSKUIDV_F@JKR?SLi:LRS`Z=>]=VDPRS_JIW>?P>UNGEBHDWWNXZ?X?I[BWlM?JEGLV>TE?PhSNHa[WZOUeQ\TR\OWIZKTUPDJVQVYPc\RLaN]WILL=BUHJQKLOO^FLPUH_OLUPIOLbMUQNWGJR\RTUPPKTRRHPHYPCRKYOC]@N[JR