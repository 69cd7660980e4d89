SIMPLE  =                    T                                                  BITPIX  =                   16                                                  NAXIS   =                    2                                                  NAXIS1  =                  150                                                  NAXIS2  =                   72                                                  EXPTIME =                   60                                                  DATE-OBS= '2027-01-06T21:00:00'                                                 END                                                                                                                                                                                                                                                                                                                                                                                                                                                                                                                                                                                                                                                                                                                                                                                                                                                                                                                                                                                                                                                                                                                                                                                                                                                                                                                                                                                                                                                                                                                                                                                                                                                                                                                                                                                                                                                                                                                                                                                                                                                                                                                                                                                                                                                                                                                                                                                                             P\FYLLbQOVZOUEKKB@?MMLPBNQWGK;J9AZ9WRLTTYMIIEOGZ<DE:b7LJ`;ZHMHUDNSa7^XJRJ_QMMMMFd<1NNSMNRYKKbTEfWICRGDBJZK	A
VPW[MNODV]QM
L	GGKGK?SOC8OZHJIVFYLXOM@HLVQHSYNKKWTFSJG[WHPTINV=RVTBRFUUQGIXFTTLgPd;9YULN<IEMXPSHKPL\FbEZG_PSVIE;[HIOc>QKT=KW__FPNAAWQN[ETONTQRRbLYULWF[	G
JRWXXMETREYQ
E	SBFS?OAVHQ@LXT=XXK]DNZ\\D=SANBZWUOOLSQTKbR]\F>\KPLPCNJO8WR>HOUO]OEHVIWYUYMOII?IDAPTL]XYI@URVS\LVF8K^>YHKOQEPSWG_bgBQ<SUD?QUGL6HPQ_D8TIRV	U
]]>NcKYNK_YM
X	BHXODSR\YLJNM^_]SMXLQ>K]E@M`^KJNFOL@I[HXPSQHG^B>O>B^GHQSPXH[NYQMGOPFJX>KC^UTSRR?RUAWV@JLJSBMQVOMV;XLBK=;LGVFBE`OIEDMS[ZRHF8ESLSBXROS9IFa	M
JXD]HNFW9VGO
C	QQURUYKCBVKZOEXbMFGXIKVOPJIQQUJRTPUYQP[QRKLOVWS^b^SWVOLKRQ[POWUBMSD7NOSPPQ]TTKZMV:QNJ\SNJbVVG\ULN?VDWKISQDNULBMEIONM?RMKQbB?WG\EJWXSTNKM	\
VORW[NNRiQ\@
W	ADINQSQKiSVcYURbDEP;GZJQVCRIDLNKHXZUN]DBOIK]@V]DKD]V@]KIOBD]QEeOIfQSNGAM_SMZF]OGVTLQY]G5cLKSKYCMC^MZ]CMVONWXINUQPD`MROPPGS[SVTOaHSYRED_F	O
TP=<NGLPQB>X
I	C;TBEURUB3ELHXSEUNJZ>YZ;MMDIGPI:[XGXcXJD]JGXSZ_ZUZ_ZSXGJ]DJXVCONJhVRGPLNQh\`]kHBQROIV`QM[LKR8bNTRSBaURmBVN@b?PNQF]RBCRCSRI<BSJbKSVPXKGLZ	N
:ETXRWRXTE:N
Z	LGKXfL[AIjNT?OG[JiDR;K[NBTYSYAaV:bJT;X:KXKY_LhR<D<RhL_YKXK:X?KX>XIMJVH:RNUUCQPNPRIMYDNEDKQ^MXTP1PPEP^CJX=ERY[WfSBMUS<SGM^MHNIcWXHIRFILR`	N
>JOQZIZQOJ>N
`	RLIFGURVN^LSQZHLMHHCV^EWDGLPT<BPMdLH[MZFMN_JN`PJNJP`NJ_NMFZMHcXGbNNE:F<Z:SZNLKLNZS:Z<F:ENSSZQS9JWFLQNXTMZKHRUNDJQVaMM:\XOH5VG^W\N[AMPIHI	H
[RROVKVORR[H
I	HIPMUL^gNDOIAKJKXZSKSOQE1XIJONL^PQFNTSPXfPGGXG[JRJ[GXGGPfXPSHLPAFAMe5UcJ7H4IQGQI4H7JcU5eMP_O^?]SKZLWXYe]hVPSOCPCLLIDPO]UXJLCFVMNI^NfSCWO	C
J\VQDJDQV\JC
O	WCSf_SOENGPVS\EB]YEPDORYEBUL]DI4Z\SL;BFHLH@GDA_l~l_ADG@HLHFBVLVJMVQBMRPMPLVPWZWPVLPMPRMBQfVeI]`\HTGDOTMNUHSWVUELKV>P?VJPX`EP<MHVNPDSPM\P	V
OQHLG[GLHQOV
P	\MPSN=^OXFaYSQSHNMS^[RULJ?CCNMS[VNKLUM?JMH[FLj~d d~jLF[HMJ?MGIYLPSP\ILXPFJGERYREGJFPXLI\PTCJUOWgCSK]UAZOLOQGK\EIWFMRFLFMROQSWDP_MLOLGW[C	\
<OKHNONHKO<\
C	[WGL]X?[P@QMNYBU[D]HHXO=IVJJOOHFS[6SYLV\[DfV_~L ~ L~_VfD[\VLGNdLOGULOR_K]OTDKMKDTO]K_ROLUKKKGN_G>RFWY`P>_X\PLO=YIISFWIg\VRPJ<JGJP<CQFAIP	P
CR`_P[P_`RCP
P	IAFQGLRIKPC`IOP]KdbVBBMRV[TPS;[@<HKCMXPK`X7J{m     m{J7X`KPXb[iTQaRPbMM\`O@KfCfK@O`\MMbPRTVYT_I[BKSULIC8;_=??LLIBNAR^EQJKBPO\gDZGJC[FHC_	M
N_V`h~h`V_NM
_	CHF[MGNBK`[UPRCQHI_GPPYLTSMIEZF[`IEEJWVEbHTQ~~~ G ~~~QTHbEVWY]RQ^\KNQaD=b`HVXIXVH`b=DaQNKcXXFFEOV`YGOeQUBBKMUN>hS?`XNPU9ZRVJI_1\[?MU=GMU	<
4Nn y y nN4<
U	MG=USSFNHMLWRM>YHLTOPP=VMWPK^QYUWZVFMXPK`X7J{m     m{J7X`KPXGOKUP`LPYfGR[SQk`u`kQS[RGfYPLEVSYRcBLJOVEYZQBVTFIJASZSIOObKTL[HULUAOZVEX3SF=	I
WL ij8ji LWI
=	FS3XJDMIQJ[GNUFHNKVH@UFHLZWQQK`YFXAGHLV\[DfV_~L ~ L~_VfD[\VLQGRCJPIaVOS\\Mf~Q~Q~fM\\SOVaIPHKOSGX;BVRcZEDONVJHHOGNVMDTWFK?DDAHbZKSPPWh;QI	F
Qqss~ ~ssqQF
I	Q;hW_OOLWRS_T[FLVG@NJS_JDLIIZUSLYN`ONM?JMH[FLj~d d~jLF[HMJ?MbDN[SNMCVMMHQ_~ ~ ~ ~_QHMMVCM?CQURVYKNLLMQIPXLTFF`M[:6NL7VUGTUOIUJIAP[Ja>NV2	S
Vy 9 $~ 9 yVS
2	VN>aSQfYDO`[^NZHMUMTMQdTZ@HX>JKZ=IOP>BFHLH@GDA_l~l_ADG@HLHFB:TJ[CIQWJaSYIx9~~&~~9xIYSaJWQ8XKH@MEU_JGMLS:TNI?XZRVWPWDW6Z_ZFLTFSN^JITWh;QI	F
Qqss~ ~ssqQF
I	Q;hW[fVNNT]FaKD\IVAVJ[?HEQEKNJPR>YCG`SPXfPGGXG[JRJ[GXGGPfXPSZJ;DNGONNO^HQo~ @ @ ~oQH^ONNOPIQOXTUJO8FK7ZXPf?OPJ^ZSEQOT@DZONN3]@BT\[JX3SF=	I
WL ij8ji LWI
=	FS3X[KKOXDJR@RNWCNSODZNPOVPHWNPQCPR@LMZFMN_JN`PJNJP`NJ_NMFZM<9RJTTQWJaSYIx9~~&~~9xIYSaJWQKZOJQBZ`@PKHW`RL`KHIXPPIRNaOE`ROTO9O\XGLTdU=GMU	<
4Nn y y nN4<
U	MG=UCPNICRAINZJPU6EKHWJUXLR]XO>HNRPOEX:KXKY_LhR<D<RhL_YKXK:XLMVYMRMCVMMHQ_~ ~ ~ ~_QHMMVCME>VMS`^NSJM@WPYaGQM\M`gdcSPAQ?F\YDeDD^_MV@[FHC_	M
N_V`h~h`V_NM
_	CHF[HVH^TIVROFbPLPOCZ?X<A[@OR]aXU[Y?UXJD]JGXSZ_ZUZ_ZSXGJ]DJXNCIHCIIaVOS\\Mf~Q~Q~fM\\SOVaIX;JUQCWVWLMMRPNV[Q\>iGKTYQ?LCXK7HRDT?LYOEHQFAIP	P
CR`_P[P_`RCP
P	IAFQMYCVGTQ^UMQAPTRJRRSFWODN[_LGLV]QM]DBOIK]@V]DKD]V@]KIOBD]LT\SNULPYfGR[SQk`u`kQS[RGfYPLBVBa<XEEVPWDNLRXNFP?I\JXKFQTNR`OSGWHQJVTZPLGW[C	\
<OKHNONHKO<\
C	[WGLRZFTVMRKKEFVTTIRXBDDPPaY4QKXC?ETJP[QRKLOVWS^b^SWVOLKRQ[PR`JDgCKNQaD=b`HVXIXVH`b=DaQNKNXTMIJYJNPPBjV^C?PLF`C?bSAZGJMObGFCNDP]cMQSPM\P	V
OQHLG[GLHQOV
P	\MPSQOUVSUKKZ\L]L^WOTIJJWVLPEMD\WHI_P[HXPSQHG^B>O>B^GHQSPXH[[LNNKCRPbMM\`O@KfCfK@O`\MMbPRAIS9QMMPS\@XJNROXHUL;B\MWPKk]EQR:C\]^GTSOKfSCWO	C
J\VQDJDQV\JC
O	WCSfYAKAChNISEbWQYYV=KcIJFVLJ[FYUTZPPaOVNIVEY[XOCKkFXSSEBNROWICSO:ULOR_K]OTDKMKDTO]K_ROLUO?NFPAQcIaNFPbCI`MR:S=KY@HdYUXT]C\NIN9QD`IMPIHI	H
[RROVKVORR[H
I	HIPMR:BHUNYVMCDP;T\U_ZNaI\6NCQGOXLSUK::ARdPHXUEUNHOXUXIJZ[`YJJbP`QP\ILXPFJGERYREGJFPXLI\PT=UJUL\N[LOG`S_YTBVTO=\;O2IaXOVEMfNNHPZLUQFILR`	N
>JOQZIZQOJ>N
`	RLIFPINNYQIXWmEUB_[cVbCUQaR`C=aNX_^ZTLaTF[Y9<M^F@_<YFWTPYJNDMCTVKKQBMRPMPLVPWZWPVLPMPRMBQ=NJLPRF:T]N@\SI8VeMIOTKGITGA]J1SSJDXHZROaVXKGLZ	N
:ETXRWRXTE:N
Z	LGKXTGPILWPU@Z>5LWP[\\LPDORW>1IJXQPYGR[c^J[INDE>J>HIV;PUVORUSW[ePPMe5UcJ7H4IQGQI4H7JcU5eMHPI?LQRRJPDVbJUg=Bg]ZIKHTJFBUMR;PPWTLWMS^XHNT_P	N
F>RJAUK]MI]L
Y	W?@EVHdZYSYVPLEOE<MLHXY`IVR[QJGOXSFE_O^HF;ZBKVQM@[LZG[QL>Z8]M[Xa<QNE:F<Z:SZNLKLNZS:Z<F:ENQO@QV:SJFGKJSNMKNZ\WF^KBLTOOEWMNVZJOSMNSKQ;L\KE	=
ZN\\PYMNFHVU
I	[SCHGQMHOUUQJFHQN^TMF7;IV_TSPOOFD[OcZhWGaGWLHSCSUHGLLPBK>DGNYLSZMGOSFLQIKKQTEB>VU<HF@XMVfOD?_UHJL^]F\SKU[TNX:OM\EBSIRL?SVJHA_TRJJYfESXQQ	T
fUKEE=UVS_^R
E	`YS;]J=P[^KYPNE_=[NHFOGBKOSJCALPKNRUU[ODSNKWALMYHU_UYQQYJ>YEOP[`HVJVRWDQTQZQC?DWRCINH@J]PTIZIT^LNSJ9L@^LWWEWW[MGHIJEZLSPMKPCIWVEEUEJLENT	I
QQUA`GNDQ`U1
N	JITNRTRSTLIOMSIUJ1SY9;\UEVJ@A[IKQUW=VZRQJCETFRJf[USXTPMMCVKMGSV<@E7]K:W\HBUKXXTiYITBZHXmOTRATJ`FNNPEUVWL:TMFIZ?KKJ\BIO<UNXI@TFNH^TQcKWPM	X
MXQTTBO\mRSO
O	SK]PLSIPYUPX1PEGKZMb`GAWJ`UMj_?GY@UTA^NHZ]QMMSMPJShX\bNFHVM\XYIOWMDDNBEROK=HDRI?I[UBWmG[]T:HOQJXLGR<lUVR_XWM7DPG9TWGLMAZUQMNV^TZZJNLCMDP	\
UF\Ne=SGNHRF
M	Km[M>HHG=OXSZUZQUVVNB\QVCVQVVREXL[QGL>^HFD?]SNg`OKUTCSF^D^FSCTUKO`gNQ_MXVgWQFGQ[CQIQLGRGTI?:I`NOGJ_WG9UVGKVVDTES@OOZYAT9<QQFPDJMNFDTQ4YD	L
[HHVJ4KQYcD@
T	KMaEUK=J[@]TLTKOKYHTCPSUNQ:LOdHWQD9OYTKZ@JIe`EkLTDUVYR^PcP^RYVUDTLkE^FSCPZEXSTJMVZ=U\NIGGIWFOYPM`NGOOXMAEOJRDZgRZPL[N]dUaEMJFFRDQGUPXOST	`
JLPONODNPD><
U	SWIR[N]OUVSGMcMgSP]N>IIbKc:O`KVXXIRZRRNNHTRFBKOMWVOIR^OFZFO^RIOVWMOKVKFHENXPdSPLB?EDEPMSMUFSDlPYSF[SE^KWANRRPG`HKNOQDINF`DKDZJdOWTB^EHdN	H
GRcI::]VS_IS
W	R]JBLQDcNBFJVPNQJVFUQCYGJYMJH6M@PNFKSX^SWUjaPVRQRMHJcUKOUOKUcJHMRQRVLPTLOICRM\XN=@[_[HWQQ[VeSNSEDNGXHKPYT\?JFDPY]Z\HFO>JBOUR<HM[MSK^GWBM	D
EZF;FCS[V;CV
R	P=LIZIY?IELKO8DFN@[^QHKMOY>P_IKWYVFXBVPE@PT\VVIFMQCWZPZT\TZPZWCQMFIVNSPGPGTOKUCCXXXKL?IcSDPTWEENUObWYKEFjJ_`HIPLW<VSgL<>XTQLLT6?<PYShXUb	Z
UH7]MKPMPKM]
7	HUZbUX`\WDMbJdRL@gQH<YUPLEIG@OOJ7ASNHNWOWISMBKFCG^A^GNaIWIaNG^A^GCFKODfVPI^>K[XOVeNGOJXSY;LWFSKDOWKNRUPRAMIfKZFDRNRQWU?JWEDMQVLSJJXMOJQG	I
SFS9DSNINSD9
S	FSIGQJBSKLBGIRTXZLPZN<WWWRIQ[\S_STU`USGHUI^TEcJSLXW>I;FUGUF;I>WXLSJcOTbZKJHUUTfRCSUD?RFMOKJLIOFNLGZWAXNNMNZHGKWRMUWNHORKUNNZMSPLOQXRNTSH	L
OZADMO_K_OMD
A	ZOLHSTRZ1KJ?ZNFFGSLRVLTGNRHOC[RNJ:Z@QCUQRE@QIImHENFPN9W^t^W9NPFNEHmIXb>ScWIKKDRmXQ[>ZfWTQJIWEOOZASQQQAKATQZIE\SiMHOCNTUY;XHZYAC>D@LIBNKR	L
RK[IVGJOJGVI
[	KRLRKNTXY4EKHJGLDOCKGIIWLOFDTdF>9ZO[GM7S_QVYK8>MOACG8k~E~E~k8GCAOM>8F`C[KOMVPPEIKFbSO<HRSMJNHeXGZU_DVRLOFXN`VM?NUY>G=ENJPCDKFJ=XRXNPX[DP	L
K@MMTOKUKOTM
M	@KLPD[XiKK]<]6LN\GmNMKRLFTTWNILI]aOPFG7EL[RIIQV]PVF\d~D f D~d\FVP]VQ8KM]PfNMVOTWOPWPFDFPWPOWTOVMNP9DCSDLSN:Za\EKfBTUWRFMNMZQKYGESP`QaORJ	G
TZCWOF[B[FOW
C	ZTGJROOOJOGETJK^T=`E[PD<GQURXV[^WZLWSYRCHPGa\@ERIZbS^Z H H Z^SbZIRE@UQCTBVXOCCaQMLLHLILHLLMQaCCOXUFTSEZ\I:ON``JFRLRIbRPNE9XFY@9LRU@\VZ@R	M
]VXPL[ITI[LP
X	V]MR@Z\GOICFT^[ZNPH_FWLPDQNHaROMV`KW>CNM8_FEHT?dTLWMv~\   \~vMWLTd?THOHUFSeHRTH\HPNDDDDDNPH\HTRHeER\U?W6S7GSJWGWZUGJMlT>NKJ^PIAEQKQBRBOH	M
ETWHQbqvqbQH
W	TEMHOBPEb5S][YXRO@JRTCTbM@@VTTJFOPT_\SGU@bZMS@ERIZbS^Z H H Z^SbZIRE@DQ\>XY^g9d[WXKPHNINHPKXW[d9g^MWOJUOK_YV<JINaRUV=OVVNC;TRIM[N]HNVDQX]	C
BQPUo~~~~~oU
P	QBC]XQ]bVHV=a>bO];MIFEPUUAUX?iKHLdCJIM[QSdFP\QV]PVF\d~D f D~d\FVP]VQU@HLTOaLLMGXPJgQQYQQgJPXGMLLa\POTP_>GMBZFHHEUMOK_FULMG@T:_WT]aDFFLQP	I
@FLN I ~ I N
L	F@IPQLQI>JGODCLIWSLDWNQLPRI7JVTTLSFJ]VFSUIQJS8>MOACG8k~E~E~k8GCAOM>8KJ6CHSE`EIWTY_?JZ]ZJ?_YTWIE`EXNMSTKY`\SQMFO\VP4QAWMLADZIAM[Ac==]?MU^	C
HP_wR ~~~ Rw
_	PHC^UMKTVYMY\C[TGOPTR9=XMRUGIWUNYVOM6OIPG^EVNImHENFPN9W^t^W9NPFNEHmINFLUUY@mXGOETP_PPiPP_PTEOGXm@\KNUKfRORYZLDGQSM_YZCeNLTLMKPPMW:WWV8HT	[
N;ek~~~# ~~~k
e	;N[TH8MFARUVVOOLOSJRgPJTSSJY[VYZQ\MIYEKX2[PLVcJSLXW>I;FUGUF;I>WXLSJcZOZVUXYKP_HGGBGenvneGBGGH_PKYZH=PLZ]GcCMMQCVRVCJKKREUNaUVLBUDEmMSMU^	C
HP_wR ~~~ Rw
_	PHC^UMFOZ?M[HUPJR^DOPX:N[CAK;BT=PBES`EZcVVQP=KFCG^A^GNaIWIaNG^A^GCFK@@T^JDHCGTGhMnS~ w ~SnMhGTGCHWAULLZR[ISG>ILYULUXI]CWT_VK7OTQLYNPNLQP	I
@FLN I ~ I N
L	F@IPQLIaJYaICDI\RJFWWeQMDSaQISMT8>LPZ@ATSaUOHVIFMQCWZPZT\TZPZWCQMFIVTSPYcR>JBQB^a@~~ + ~~@a^BQBJ>?OXAXfSaMHHPNZXOV^XWE_SNFSWNU_JFPYXEQX]	C
BQPUo~~~~~oU
P	QBC]XQaK>NXK_Y;KKH\QFRLFPLYPYb>;JbcLOJSLKTba@VRQRMHJcUKOUOKUcJHMRQRVTHAP^M7I\IJZLe,     ,eLZJI\I7UV\TTAZWHQIOYCFNHTSWZ`GQBNf:5JLWbUXFBOH	M
ETWHQbqvqbQH
W	TEMHOB^@EXH9VYRJ]NNMDSUmFKY;OQLV1dXTWSVDUILKJKOMWVOIR^OFZFO^RIOVWMOK_SSZJIaBRJ@LWz]     ]zWL@JRBaKeN3IKLEEM`H8CRAENKPINTOMWLT]^KHUJIMZ@R	M
]VXPL[ITI[LP
X	V]MR@ZNPEVMHO[B3JOKP@MSWLMIWRAYPEKKY[MUI?T9YBEkLTDUVYR^PcP^RYVUDTLkEXN3OFC7I\IJZLe,     ,eLZJI\I74PZBZSOUS?G\KDXMQTYCEOLPU>TKCXTLJESMORJ	G
TZCWOF[B[FOW
C	ZTGJRO=UERZEH?U]UPO<ULJO\VQONFFRM[_GWSF\kAVQ_Ng`OKUTCSF^D^FSCTUKO`gNXWWRQV>JBQB^a@~~ + ~~@a^BQBJ>VJUOX?hFQCUIVHAJ?ITKMI<NJMFd\LQBUSNQ[DP	L
K@MMTOKUKOTM
M	@KLPD[GA;`\OMSANVbHKH[OLNZYGDUITQTVNBKSUZUX\QN[DVZJUAdFV\_LVNbUWIIA;[_:LQSHCGTGhMnS~ w ~SnMhGTGCHSLJLfJZVM\TEA\NI@gTTTZ^[KSQTUWfJOXORNKR	L
RK[IVGJOJGVI
[	KRLRKNNZUQHTDKKJKMUL`bKORTHL:GSHBF\EfOIFY?C[YGLSLHPSY?QWGYTRL8ZQIHPLKHHB_OYKP_HGGBGenvneGBGGH_PKYMOVJBTL>SK]UNK9@IMbNP^HUO7KBVL9SNM]LTSH	L
OZADMO_K_OMD
A	ZOLHST_FQZMUFFPN]PIHO;ROTRR\gLSNZU^B[D7PEFGIf^JILO9[VWU^YVKGM:[XK=X=SaHTKI@mXGOETP_PPiPP_PTEOGXm@^R:EPWRPEENEhRN]MFJFUDQL=VKZZLJ<LOQNJQG	I
SFS9DSNINSD9
S	FSIGQJJMONFZINd?\QAa@aMIUNA?SOFWWkPOEVNIWF>UP[\_RTNEUNJFVXjWJLATNJ7TSGUTOJE`EIWTY_?JZ]ZJ?_YTWIE`EBHR<EGVUJTXYIMW9TV[cL1GMRJWULVU9UMXOXUb	Z
UH7]MKPMPKM]
7	HUZbUXUTYKTSZTMHURaMJOOPMRCDNXQWSMa]U=ZSWYZLYMILOOWQ\IKLV^PM\LKkDDIJ[CVWBEaLLMGXPJgQQYQQgJPXGMLLaGLVgERSFXNAF?QLMO?VTONRITPQLVJP`LGZ[_Z?	U
WN[?^@YRD[Tj
R	RON^ONDWGjIV_?SIUHQYUAQC=SVSM;GDUZULG:HJONZE[QN]SRSLKTHFABT[SGJTH[cCRcMFIJ^g9d[WXKPHNINHPKXW[d9g^Q]QHAPDEMWPPPJUTBHLSOOaGf`TT3MHGN^L=P^K	N
JGQF]S?L?QR[
N	8^KJOLFOQ4>MLNE\OPEM=EPKEX:^D]CGTGVLHP^MNAHEJKAG;KRFO]ZHXaLK[UP8aHYF[EKO6VeHRTH\HPNDDDDDNPH\HTRHe8WVHROFJWDKNZR=JY9D]INWOOIGPRVZIHVEPPdL	L
PG@PVQHQGP]_
S	SMNPV@aF^PVDQVLJcUCVWV@_[_Y]KQPG`IK=MNRQNbLECYB^JJQJGEWWQBUTG_cOYBQM;M_BHNXOCCaQMLLHLILHLLMQaCCOXDBmZVFVFIN[\HR6N=[2MMJQABPKbTUJ?7PN1RFS	R
EBSREKINRHP=
J	PJIHELNPGC>TP8QQDZL@FS;IOIVP@V=[SCKV>H@ZU^JKPGWOTIJYRFVGFUOHJ\O:EXRNRDONTSNMVOTWOPWPFDFPWPOWTOVMNO^ALPZ[RVI:[OZK@ONF<KGNUBR[WWMLLNPKOPFI	B
b^PN?:NXVJ5[
^	SKJGXIKKPW^FNEMDV>WFjRJR]DeL_VR]LAR[_OQO_UNWMDNQSSDUSOHLRQMPKR@AITIQHZJN\XSFWPEJQS@PUSbJNDIOLIL[R[;XPU\ONOCVKMRANXKRJ\`VH]`S>KVBIPNAJLDZ	_
`KO[kU_?XNdT
S	[[^]XK=GSJYCHWOAVfVCTIPETN?NYUL[KIKWDFKVK\DLL`IN6RONOJOPJRCGTVROECEJMCMdJ]E;BM3[9UNUPQO]MXEMPP?IM[PZHI`<\WJd_G:YTQUZIX>?WIVBOJII^VPR[MAR	T
PSYTQ_OOPY\H
I	_RRG]D[PQHA:TEUVUI?D@QOQhMFN@>HQJICa\_P^NYMJLOMHFI4C`O[BPRXO@QVFFZGDZSLLXNENRCPQGJD<1]HE=JSHPWHU^>H<NOKMXeVIIRW`e9ARXPKHORDMGKBJG@CP]W=T	L
C[PgNKc_HSIL
P	FHS^bTIRPTK\^b\B[PZSGPSKL>Q5GYT]YT[JVXPYDDUH>E\MJKbFCIHfIJG;XNb_MUhO?SWRI\h[ODKL@VCKHcIDPH\YZBICKRUBCSKCLXBGS@W>W[ZSYTPRIJRLUNLIIEH[ABMT	N
LOZLMF7PK]JD
M	[XGV?>LN@IKHLJBTJNV@QLXMN^GB<VR\KEaTIJONUO\OWGJJ4^]JRKL^@HO9]KYXOMZMSZL7E[dKOWG^PH@bKIPFaLZ?QQdTSXRJ7==K8?eFPO<a[NMQAEQGMTRNP^TN\LFPMa6:	h
MBJ^P^?ON]TQ
J	fMO8JIWRVQ1ROQRK[SHZV]>X]^WGIL