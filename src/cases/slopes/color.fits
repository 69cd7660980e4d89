SIMPLE  =                    T                                                  BITPIX  =                   16                                                  NAXIS   =                    2                                                  NAXIS1  =                   96                                                  NAXIS2  =                   72                                                  EXPTIME =                   60                                                  DATE-OBS= '2027-01-06T21:00:00'                                                 END                                                                                                                                                                                                                                                                                                                                                                                                                                                                                                                                                                                                                                                                                                                                                                                                                                                                                                                                                                                                                                                                                                                                                                                                                                                                                                                                                                                                                                                                                                                                                                                                                                                                                                                                                                                                                                                                                                                                                                                                                                                                                                                                                                                                                                                                                                                                                                                                             ENPTAPD	DLPR`DU	G@
UYB<KdVE:DGRPKL!A=#^K%K9'[_)X>+JS-ME/T<1PU3QO5<S7NP9NQ;H[=H I?P!WAI"QCN#LEP$KGh%MIR&DKZ'KM=(XOW)FQT*KSL+[UA,HWK-\YR.h[H/]]90M_G1Pa?F?[<=\]W
IHEMQAE	?P
S]CPUQIITV[PD KH"R[$c^&Pb(EW*NV,ET.^O0I]2S84FP6XX8ET:JR<JQ>Q O@K!WBU"ZDO#PFV$XHM%QJP&RLU'GNY(BPL)^RA*NTW+LVJ,IXL-XZi.G\C/;^Q0[`V1NGIPT[Td	[N`6LXc	S;
IJMP]UZQ^TNHOOL!PT#V[%FZ'?X)WQ+MS-@F/B<1P<3BD5TH7KK9HE;NZ=U D?L!>AL"[CS#VEB$MGR%RIR&MKB'VMS([OL)>QL*DSU+MU=,VWL-cYU.F[G/K]U0X_P1NaSYKX\]dXE
RdKAMMV	MM
AKdREXd]\MLWG @@"C>$AW&JP(CG*Nc,MI.KF0[U2@N4LO6JO8OM:@[<?E>S N@N!MBX"RDL#GFL$HHK%HJL&GLL'RNX(MPN)NRS*ETP+XVS,LXE-AZN.a\S/M^Z0S`J1ZDOGCG>7	RTUZU<M	PM
<UZUTR7>GCTPCVQ!EI#JH%KD'LP)^b+RT-g;/P`1OT3JS5JW7LK9RH;DW=F J?\!CAX"VCF#[E\$MG6%PI6&MK\'[MF(VOX)CQ\*JSF+NUU,FW=-NY[.I[L/H]40R_N1VaWXOKPARTS
PNCE[>]	>[
ECNPSTRAPNIPE @N"]O$]I&RI(DL*RM,^Q.YD0Q:2;c4I@6XJ8@U:XH<UG>X W@Q!PBX"IDT#MFU$XHO%XJU&MLT'INX(PPQ)WRX*GTO+UVW,ZXG-TZQ.B\V/S^d0K`H1MZVUKSEP	GLXHQ_X	SX
_QHXLGPESK=QV?T!9R#Wc%WS'>])_O+PY-ZN/ZF1\M3Q[5VP7hL9:E;X_=e L?K!UAQ"UCM#WEa$LGR%aIR&LKa'WMM(UOQ)UQK*LSe+MUU,ZWQ-UYK.V[U/D]W0G_K1PaWLRGKJAPU
DEUQY>Q	>Y
QUEDUPAJKCKKG T:"\M$RG&Zg(SS*SU,VR.S\0UH2IU4d]6>A8R9:IP<AT>A G@T!FB1"NDM#WFK$ZHB%ZJK&WLM'NN1(FPT)GRA*TTI+QV<,VXD-SZN.A\P/B^e0F`U1MHT]YQG@	OVWLTJJ	@J
JTLWVO@GQYGOI=Q!YR#ID%^F'FK)<J+NR-NR/NJ1<K3FF5^D7IR9XB;NK=V O?M!YAc"LCS#OE@$OGZ%KIZ&OK@'OMS(LOc)YQM*OSV+JUb,NWQ-JYK.C[W/M]?0J_P1baLANNGLY^U
E>DFXMU	MX
FD>EU^YLGL?GA RB"DH$[Z&R\([N*OD,cK.cD0ON2[\4RZ6[H8DE:IK<FD>U O@V!LBV"eD[#NFP$YHm%YJP&NL['eNV(LPV)ORU*DTP+9VP,HXF-:Z\.Q\J/G^>0K`G1O^MNFSWB	@5bKZ]~	x~
]ZKb5@BWSF:ZfC;!RK#LW%=7'BL)UO+Zm-Bm/ZO1UL3B75=W7LK9NO;RQ=O J?M!LAL"`CE#GE]$~HZ&+JZ&~K]'GME(`OL)LQM*JSO+DU],UWg-bYO.O[K/E]M0T_G1SaTIQ>NJLOS
<UHf 	* 
* 
fHU<SOLJNM2PM VO"iM$V]&YK(YX*NN,H`.HN0NX2YK4Y]6VM8iV:H@<XT>F Q@_!TBM"bDL#~HT' OI( LT&~LL'bNM(TP_)QRF*TTH+^VA,CX[-]ZL.Q\U/^^Y0N`D1jNOB?SOP	TNMX 
f o f XMNTPOS?PMHNY!ET#U8%ZU'KL)MW+LD-QD/LW1ML3KU5Z87UT9T^;FX=T V?W!GAQ"GCA#jFp'[TT0 VT)[Lp'jMA(GOQ)GQW*VST+WU^,KWM-[YG.I[</F]O0P_\1Xa\UK6<I9F>
QR~9 ^.W^ 9~RQ>F9I<W?TU MG"IT$\S&QP(hN*cJ,IW.IJ0cN2hP4QS6\T8IN:<D<6R>\ P@V!\BR"MDc$ ML-<`~.<QL' Lc'MNR(\PV)PR\*RTU+QVV,LXF-LZ^.?\X/@^>0M`I1JmJNNQNP	LMI~~i-m" /mi~~IMLPNQNMPZOT!SY#U]%8Z'QK)OQ+IK-YK/IQ1OK3QZ58]7UY9LH;d:=T V?W!GAQ"GCA#jFp'[TT0 VT)[Lp'jMA(GOQ)GQW*VST+VUJ,[W4-TYF.][C/X]>0P_W1]aJY<O<I9F>
QR~9 ^.W^ 9~RQ>F9I<KQFC _U"ZA$I=&SG(RO*?Y,~n.~Y0?O2RG4S=6IA8Z7:JQ<\T>F Q@_!TBM"bDL#~HT' OI( LT&~LL'bNM(TP_)QRF*TTV+QV^,IX[-\Z_.M\U/P^E0R`]1CGN<?SOP	TNMX 
f o f XMNTPOS?LY@PG!YX#\\%[H'4J)Kc, 7/^70 c1KJ34H5[\7\X9EU;SQ=O J?M!LAL"`CE#GE]$~HZ&+JZ&~K]'GME(`OL)LQM*JSO+UUC,TWH-5YS.O[H/U]D0O_H1ZaTEbSNJLOS
<UHf 	* 
* 
fHU<SOLJNTJW1 @F"GK$PO&fW(CZ+ ~3w*5w~1 Z2CW4fO6PK8GL:QS<KD>U O@V!LBV"eD[#NFP$YHm%YJP&NL['eNV(LPV)ORU*DTX+\VN,OX;-GZ[.P\O/H^_0]`k1KMCJFSWB	@5bKZ]~	x~
]ZKb5@BWSF]XOH@!WM#O:%__'SM)w<2_" F # 6_<1wM3S_5_:7OM9ZO;ER=V O?M!YAc"LCS#OE@$OGZ%KIZ&OK@'OMS(LOc)YQM*OSV+NUN,OWV-ZYe.Q[I/>]V0@_V1Za]U:IGLY^U
E>DFXMU	MX
FD>EU^YLGJ^YM JQ"SV$YK&JQ(Md,S/E ( G /2Sd2MQ4JK6YV8SG:TG<UT>A G@T!FB1"NDM#WFK$ZHB%ZJK&WLM'NN1(FPT)GRA*TTH+PV],_XY-^ZS.Z\Q/J^N0>`V1SIQ>YQG@	OVWLTJJ	@J
JTLWVO@GQYRRJ;I!PM#O:%__'SM)w<2_" F # 6_<1wM3S_5_:7OM9U\;Q]=e L?K!UAQ"UCM#WEa$LGR%aIR&LKa'WMM(UOQ)UQK*LSe+EU^,NWb-MYK.O[K/H]N0D_:1HaXG;TKJAPU
DEUQY>Q	>Y
QUEDUPAJKm[T\ KE"GK$PO&fW(CZ+ ~3w*5w~1 Z2CW4fO6PK8GC:J\<IG>X W@Q!PBX"IDT#MFU$XHO%XJU&MLT'INX(PPQ)WRX*GTP+_Vh,VXL-HZV.J\B/D^[0U`P1KGMKKSEP	GLXHQ_X	SX
_QHXLGPESKTVGOD!LX#\\%[H'4J)Kc, 7/^70 c1KJ34H5[\7\X9ZT;>U=F J?\!CAX"VCF#[E\$MG6%PI6&MK\'[MF(VOX)CQ\*JSF+<U\,MWY-7YV.Y[Y/Y]M0H_[1Ha=DN8PARTS
PNCE[>]	>[
ECNPSTRAPKYE[ JQ"ZA$I=&SG(RO*?Y,~n.~Y0?O2RG4S=6IA8ZH:KW<GE>S N@N!MBX"RDL#GFL$HHK%HJL&GLL'RNX(MPN)NRS*ET=+HV>,KX\-CZP.B\C/^^M0U`J1S\SICG>7	RTUZU<M	PM
<UZUTR7>GCNF\TK!NY#U]%8Z'QK)OQ+IK-YK/IQ1OK3QZ58]7UY9MF;UJ=U D?L!>AL"[CS#VEB$MGR%RIR&MKB'VMS([OL)>QL*DSU+QU_,_WG-OYS.;[F/I]Z0G_B1Ua@<KT\]dXE
RdKAMMV	MM
AKdREXd]\UERP XM"IT$\S&QP(hN*cJ,IW.IJ0cN2hP4QS6\T8IX:Y]<WX>U \@E!gBW"GDI#TF]$BHH%IJS&MLX'KND(\P=)QRF*[TQ+MVa,aXF-DZU.R\S/8^W0C`f1XJ^URLBJ	JQNUMKT	SD
X7BMPOD]9fNTJQT!OT#U8%ZU'KL)MW+LD-QD/LW1ML3KU5Z87UT9>\;Y6=\ K?Q!JAE"QCP#gET$UGP%LIO&IKK'MMR(IOU)DQM*DST+RUK,gW_->YC.a[T/C]S0K_A1HaWNkTNPDOF
K:RU\NA	AK
ZN<Q;WHJXYJGR TP"iM$V]&YK(YX*NN,H`.HN0NX2YK4Y]6VM8iI:HP<RE>I M@^!EB@"_DQ#QFM$OH;%PJN&VL]'BN\(FP>)ERP*QTS+OV\,CXb-MZM.V\Q/@^I0D`R1`LYW>OGX	B[]<GTT	YO
IVKCN>OLNCTIRNN!XK#LW%=7'BL)UO+Zm-Bm/ZO1UL3B75=W7LK9hY;KP=U Y?W!IAI"GC]#TEM$QGM%>IQ&UK?'8MM(JOR)@QL*HSD+_U9,EWN-\YM.[[M/X]L09_N1ZaPNIMPENJO
^RPKDBI	VW
SZ5>Z]^@GMUTK AI"DH$[Z&R\([N*OD,cK.cD0ON2[\4RZ6[H8DJ:NR<AO>P Y@P!IBO"SD;#KFV$eHN%YJI&QLV'HNK([PD)OR]*ITN+MVb,WXI-EZC.X\D/Z^X0D`Q1[UV\:[JU	QLeWRMY	?Q
;FVEYLLUEGQA?OP!JR#ID%^F'FK)<J+NR-NR/NJ1<K3FF5^D7IR9TD;IC=P S?`!EAW"KCV#NE6$RGK%[IO&YKM'HMd(]OR)OQR*]Sd+HUM,YWO-[YK.R[6/K]P0R_B1Ka^YUFPgRB_
UPFGVQ>	WH
J7HMa`XQ[VNVY OJ"L]$YL&LR(?T*`R,MG.SF0KI2NJ4JJ6WZ8RY:XZ<KI>K S@X!ABR"FD`#PFK$_HU%XJH&ELT'\NM(aPL)aRM*\TT+EVH,XXU-_ZK.P\E/M^X0H`Q1fUSQV[>f	_F\VW?@	EY
;YDWZHUNK\IFF_J!]c#[O%GX'EW)LI+GE-HP/KD1QS3R>5I[7TD9PS;B<=P E?]!MAI"WCK#IEL$HGK%QIa&TKJ'GMY(YOU)?QU*YSY+GUJ,TWa-QYK.H[L/=]J0N_E1Ya[RWQVPIJW
Q]HOeQ_	bP
TYTL;^LDcC\MI U@"EI$>M&=^(FS*U?,XN.QH0<Q2O`4IG6A_8[M:A^<JX>Z T@B!CBR"JD^#EFT$OHe%CJP&\L['KN`(KP?)KR`*KT[+\VP,CXe-OZT.E\Q/H^Q0K`A1RRPCAQPJ	GJEO;]C	JM
?HM\IJZDHDQQL\[!X9#IZ%TQ'HT)ZZ+MO-OR/N;1d[3UP5P[7L^9^H;ZC=S R?T!YAS"KCU#VES$JGB%]IS&GKY'IMS(DOO)EQO*DSS+IUY,GWS-]YB.J[S/C]c0U_Y1DaQYFPURNI<
MI?TTEF	S[
EHLINPNILHE[S FE"TT$_^&Re(IJ*?M,[D.W>0SC2UY4N36FR8UQ:Nd<^B>\ O@R!UBH";DH#\FQ$[HL%PJ<&WLD'EN\(BPJ)BR\*ETD+WV<,PXL-[ZQ.\\X/X^]0C`S1T_HUKQKT	UKXa:^B	LL
_OcHM?4?MHcO_LL!B^#:C%OU'PV)XO+QM-UK/WM1UR3XL5U67W?9OQ;hL=\ ;??!FAH"YC@#IE_$AGb%aIE&DKM'\MW(GO>)IQ>*GSW+\UM,DWE-aYb.A[_/D]N0O_`1daFDUPX^NTJ
^SQNUNO	WX
BQOJ`D`JOQBXW ON"UN$QA&OT(LG*7_,=H.RX08X2T]4Yl6LS8EK:AT<TM>D ?@W!IB?"UDG#QFQ$ZHM%BJL&DL['PNU(XPl)XRU*PT[+DVL,BXM-ZZQ.Q\V/[^O0W`S1Q]HWOIHO	dGRH;XX	aK
FXHSTNWNTSHXFKa!XX#;Q%HT'YL)NJ+YY-SI/KR1II3U;5TX7NZ9KO;BM=G A?R!EAK"QC]#YEC$QGQ%QIU&BK='FMu(~P5* R5*~Su+FU=,BWU-QYQ.Q[C/B]\0[_@1@aOBaZYHOkI
6UJLQ`U	M]
UgJ[JMJ[JgU]M U`"QL$NP&TK(Gc*OP,HK.TK0?\2WB4IF6`R8L[:WN<WT>E G@P!JBI"WDD#NFP$KHJ%4JG&PLM'lP *{VO+{T *lTM+PVG,4XJ-KZP.N\F/C^;0M`]1MEGIRZMd	HDVUNPX	HE
Ee?IbTPTbI?eEEH!XP#NT%K?'ZG)BQ+S?-<Y/KJ1`V3IP5RP7Q=9M[;FO=W N?\!NA<"DCG#DEQ$IGQ%HIA&aK`'fN1+ ZR2R\R- T1+fU`,aWA-HYQ.I[Q/\]P0R_H1Oa=M?U^OVDF
DM;ILa`	TU
?IGKMLMKGI?UT `a"LI$G9&AR(P\*S^,KS.J@0HM2VV4OR6QP8L`:WZ<\S>T I@G![Ba"IDT#HF\$WHC%XJH&ML}( T=0 d~1 X=+ T}+MVH,XXC-WZ\.H\K/Y^N0X`P1[YPTFS]`	ONXNI`T	ZS
ULLlc~q~clLLUSZ!T`#IT%F['RQ)GL+;F-@N/KA1OX3LE5GD7QU9SL;HB=T K?O!^A]"FCB#NEQ$IGQ%HIA&aK`'fN1+ ZR2R\R- T1+fU`,aWA-HYQ.I[Q/P]J0M_O1JaEIEG@DTLW
?LZH[LS	aL
OLX  ~  XLOLa SL"[H$WU&\@(>T*Q=,]J.KH0DM2CS4I]6=A8\c:PH<QQ>A \@C!UBB"FDH#NFP$KHJ%4JG&PLM'lP *{VO+{T *lTM+PVG,4XJ-KZP.N\M/P^U0K`E1:BMgOOPU	HBKTGQI	<D
QUP .2~!2. PUQD<!IQ#GA%jC'@D)KV+NJ-XW/QR1GT3FT5bT7FT9GR;QW=X J?N!VAQ"<CU#GEC$QGQ%QIU&BK='FMu(~P5* R5*~Su+FU=,BWU-QYQ.Q[C/R][0W_U1<aGc\UJBIFO
SQYRC^E	J:
^y".]3~]"."y^:J E^"CR$AG&W[(SE*OM,F[.[i0IF2MC4X[6XC8MF:Ii<[[>F M@O!GBN"MDH#QFQ$ZHM%BJL&DL['PNU(XPl)XRU*PT[+DVL,BXM-ZZQ.Q\Y/X^U0H`J1S?Rb[YLN	EY[PR;^	P=
ZZu~~2~#~4~~~uZZ=P!^;#RP%=E'lS)VC+ST-FC/EO1NQ3J[5G[7JQ9NO;EC=F T?S!CAU"RC[#;E_$AGb%aIE&DKM'\MW(GO>)IQ>*GSW+\UM,DWE-aYb.A[_/K]T0=_T1MaNLDPAURBG
MZ8RC^E	J:
^y".]3~]"."y^:J E^"CR$DH&SR(C>*Q1,:O.X_0BX2RY49V69Y8RX:B_<XO>: 1@Q!RBL"MDM#\FQ$[HL%PJ<&WLD'EN\(BPJ)BR\*ETD+WV<,PXL-[ZQ.\\K/R^>0V`G1DHRP?VUQ	YaNTGQI	<D
QUP .2~!2. PUQD<!IQ#GF%CS'UX)TQ+H\-K7/_V1NP3PM5QM7PP9NV;_7=K \?H!QA_"ECb#VES$JGB%]IS&GKY'IMS(DOO)EQO*DSS+IUY,GWS-]YB.J[S/R]]0J_H16aEIVmXdEKQ
^=YH[LS	aL
OLX  ~  XLOLa SL"[H$Qc&IK(VG*J@,EM.ZK0QP2DN49V69N8DP:QK<ZM>E @@J!VBW"GDK#EFT$OHe%CJP&\L['KN`(KP?)KR`*KT[+\VP,CXe-OZT.E\T/V^A0P`O1_:aPPKKQ	LKBZI`T	ZS
ULLlc~q~clLLUSZ!T`#IA%ZJ'ZT)N_+SX-OI/4Q1>E3:S5CS7:E9>Q;4I=O X?S!_AW"JCW#BEL$HGK%QIa&TKJ'GMY(YOU)?QU*YSY+GUJ,TWa-QYK.H[L/C]S0a_P1MaCQWRBHBPX
ZGQILa`	TU
?IGKMLMKGI?UT `a"LI$NN&CV(YW*NO,IO.@W0LM2KH4~d6~H8KM:LW<@O>I O@N!UBT"EDM#PFK$_HU%XJH&ELT'\NM(aPL)aRM*\TT+EVH,XXU-_ZK.P\^/E^`0N`F1VEQGOR\J	\JITNPX	HE
Ee?IbTPTbI?eEEH!XP#NM%DE'M<)SG+<J-U@/HH1FT4 47 48 T9FH;H@=U J?<!GAU"PC[#?E6$RGK%[IO&YKM'HMd(]OR)OQR*]Sd+HUM,YWO-[YK.R[6/G]R0>_@1]a^JUML>TM^
XVLLQ`U	M]
UgJ[JMJ[JgU]M U`"QL$]<&NS(JJ*KO,fG.\Q0Oa3 ~:~~<~~9 a:OQ<\G>f O@K![BU"UDU#KFE$NHU%EJP&TLK'\NA(YPO)KRS*ATR+?VM,RXM-LZH.S\Z/R^S04`L19aJGeViE	QCJ^;XX	aK
FXHSTNWNTSHXFKa!XX#;P%V`'SU)MW+VV-YK/Z71u 9~% K&& =~ 9u7;ZK=Y V?V!WAJ"bCS#OER$QG@%]I9&LKW'KM^(TOQ)<QS*RSP+QUE,TWQ-BYP.J[K/T]X0G_M1FaBSPKSUFIP
<>8NUNO	WX
BQOJ`D`JOQBXW ON"UN$TY&RA(P<*FQ,>G.LB0ct4'~J(*.L( ~:'t:cB<LG>> Q@F!IB8"@DU#RF;$\HF%GJS&KLW'HNU(JPV)KRJ*TTQ+DVP,SX\-NZM.G\S/N^W0<`K1b\R>`PFK	bKML:^B	LL
_OcHM?4?MHcO_LL!B^#:R%HB'GV)PW+VV-YK/Z71u 9~% K&& =~ 9u7;ZK=Y V?V!WAH"KC9#RE@$PGQ%XIF&[KV'bM^(SOH)KQ?*ZSE+TUd,FWP-UYJ.X[`/L]70K_G1FaPTM\NXEHW
E@XTTEF	S[
EHLINPNILHE[S FE"TT$MN&VG(CD*KO,fG.\Q0Oa3 ~:~~<~~9 a:OQ<\G>f O@K!TBU"OD]#GFN$FHO%NJH&SLA'QNV(5PQ)ZRG*OTM+VVP,2XE-MZc.O\H/R^M0F`P1H?MX>QJ?	UZRL_IR	MP
PLOAQ[>QDPKCLTD!HB#65%FO'T>)mG+<J-U@/HH1FT4 47 48 T9FH;H@=U J?<!GAO"SCQ#NEE$KGO%WIK&RKI'AM[(POQ)TQN*RSO+YU>,?WJ-OYK.I[V/O]E0Z_T1Ia:SXGVLBSD
VONUO]P	9Q
V^FQI[PGIZUQM RO"WO$JJ&Uf(UW*NO,IO.@W0LM2KH4~d6~H8KM:LW<@O>I O@N!dBI"ID<#7FW$KHK%SJ[&LLD'QNX(IPI)SRU*fTY+BVS,TXM-\ZZ._\L/E^M0Q`\1IYNbFZN]	B_XJQFd	GS
GZG]NEKWQGHLNUF!IM#KM%Y<'U`)H_+SX-OI/4Q1>E3:S5CS7:E9>Q;4I=O X?S!_AY"`CC#VE_$NG_%PIR&XKD'?MG(OOJ)HQA*ESM+]U\,MWZ-KYU.N[6/O]E0[__1VaYOMJ\=LC@
DONKORB	9O
fEM\?^OFM_MYC G["TK$NY&PA(HI*J@,EM.ZK0QP2DN49V69N8DP:QK<ZM>E @@J!dBP"QDX#NFH$OHL%DJU&XLK'BNW(UP`)KRR*HTU+PVR,UXV-HZ^.Q\N/\^G0F`J1MeZWQBTS	BX8?YF[	LH
WASYGD]QTUMbRFR!AR#E=%^O'Q<)EQ+H\-K7/_V1NP3PM5QM7PP9NV;_7=K \?H!QAK"\CG#WEO$\G[%ZIN&XKE'^MZ(FOG)JQO*OSQ+DUB,LWF-DYC.L[O/O]O0M_J1Xa>DS6PSBN;
MIRALEP	LZ
=VO^NDEEJWUSN JH"IU$JL&KC(O>*Q1,:O.X_0BX2RY49V69Y8RX:B_<XO>: 1@Q!\BL"CDK#VFJ$OHP%_JO&SLK'`NH(LPD)aR\*UTM+[VL,VXW-ZZO.U\V/W^b0P`L1OGO_VVAW	PJR9LVN	RM
QQQDQ]NSGNFREM[!UO#J?%4J'PE)EC+ST-FC/EO1NQ3J[5G[7JQ9NO;EC=F T?S!CAU"MCA#WER$FGE%IIG&OKW'ZM\(POO)KQJ*ZSE+DU;,RWK-HY[.N[Q/M]O0=_Z1OaK2WRFHA@N
CaOQKOQ	XK
PIEUWTWSPPU_Q ^;"PT$QH&E?(DJ*OM,F[.[i0IF2MC4X[6XC8MF:Ii<[[>F M@O!OBE"\DY#KF[$AHb%WJB&LLM'KNH(KPD)FRQ*>T_+MVN,CX_-QZD.Z\V/Q^W0X`a13g]ZRPMQ	HCGR_JQ	^L
VDIE[CUEKHGDAYQ!CQ#[A%4Q'YR)FV+NJ-XW/QR1GT3FT5bT7FT9GR;QW=X J?N!VA`"PCG#DE^$XGP%BIR&ZKe'PMX(QON)VQE*WSf+VUH,EWV-VYL.K[b/X]Z0C_f1QaNKEFOU@RV
^kN]R_E	CV
AILGJKIQCBHXP JZ"CM$OT&MQ(WI*ZO,VF.TK0JT2MH4;Q6IM8@Y:Ua<KX>k K@K!MB?"]DL#RFP$JHL%UJL&WLK'UNJ([P^)ARO*MTU+TVD,VXL-JZR.I\M/T^_0``V1LURXJGVI	MJEKWTM	RM
OHQY?H9bJPBWKPM!KJ#YT%]]'EI)PU+MH-:N/HU1GW3@P5L?7FQ9IO;jI=b Y?f!EA["^CV#REK$NGW%QIO&GKG'NM`(YOR)TQV*TSL+IUJ,OWQ-WY[.T[K/L]_0S_G1Na]RXaNQRLD
=VGTNRM	WR
RKPc^ZOMM=DMR QR"Xj$M_&QP(FY*ZP,CW.G^0_d2SR4Mb6`R8\?:KE<O]>L K@P!OBW"LDG#OFQ$DH5%<JW&HLV'VN=(>PF)[RS*NTP+LVH,VXE-XZW.S\L/E^Q0N`\1QT;MBU?Q	AQIUIL=	QL
LKKXdXO=ZAF3VX`!EX#GT%VW'M^)TS+TM-SZ/GB1OY3CK5MC7AF9LX;MY=N [?O!=A^"6C^#^EO$PGG%KIF&AKB'LMc(UOG)KQX*NS`+;UP,KWN-_Y?.Q[L/M]A0T_H1=aISM`VLFVC
Tc_WNWR	VL
_QQG_PQPJ@\UO UF"IS$I?&VT(JJ*_A,GT.N[0_H2dH4PL6Db8`U:DX<I[>E O@T!KBD"NDE#[FP$eHO%SJH&<LS'BNO(OPT)GRQ*XTM+\V=,JXG-LZI.Q\T/Y^J0E`Z1T