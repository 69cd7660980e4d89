SIMPLE  =                    T                                                  BITPIX  =                   16                                                  NAXIS   =                    2                                                  NAXIS1  =                  100                                                  NAXIS2  =                   80                                                  EXPTIME =                   60                                                  DATE-OBS= '2027-01-06T21:06:20'                                                 END                                                                                                                                                                                                                                                                                                                                                                                                                                                                                                                                                                                                                                                                                                                                                                                                                                                                                                                                                                                                                                                                                                                                                                                                                                                                                                                                                                                                                                                                                                                                                                                                                                                                                                                                                                                                                                                                                                                                                                                                                                                                                                                                                                                                                                                                                                                                                                                                             HH}~HP}~HO}~HD}~HG}~HL}~HL}~HD}~HO}~HW}~HN}~HJ}~HO}~HK}~HI}~HI}~HN}~HQ}~HF}~HN}~HG}~HS}~HL}~HN}~HP}~HL}~HE}~HP}~HK}~HO}~HO}~HV}~HN}~HH}~HR}~HI}~HP}~HQ}~HP}~HS}~HN}~HP}~HN}~HG}~HM}~HY}~HI}~HS}~HP}~HO}~}~HX}~HN}~HQ}~HH}~HJ}~HN}~HQ}~HQ}~HI}~HM}~HP}~HA}~HL}~HQ}~HU}~HV}~HV}~HK}~HS}~HM}~HQ}~HI}~HP}~HT}~HX}~HK}~HK}~HP}~HN}~HK}~HF}~HO}~HP}~HO}~HL}~HS}~HW}~HR}~HQ}~HN}~HO}~HN}~HG}~HJ}~HJ}~HV}~HM}~HN}~HK}~HUHL}~HP}~HV}~HG}~HG}~HK}~HQ}~HO}~HP}~HD}~HN}~HJ}~HV}~HC}~HR}~HT}~HR}~HX}~HK}~HN}~HW}~HN}~HQ}~HM}~HC}~HE}~HK}~HS}~HI}~HJ}~HI}~HS}~HX}~HN}~HK}~HO}~HS}~HL}~HS}~HO}~HQ}~HL}~HH}~HR}~HX}~HF}~HJ}~HL}~HX}~HP}~}~HF}~HU}~H[}~HN}~HO}~HH}~H@}~HT}~HW}~HN}~HP}~HO}~HF}~H[}~HP}~HR}~HG}~HN}~HP}~HR}~HH}~HJ}~HL}~HP}~HM}~HG}~HO}~HT}~HH}~HP}~HF}~HA}~HG}~HM}~HJ}~HK}~HQ}~HW}~HP}~HP}~HK}~HO}~HO}~HT}~HP}~HU}~HP}~HR}~HP}~H\HQ}~HP}~HU}~HE}~HW}~HP}~HN}~HJ}~HL}~HO}~HO}~HQ}~HI}~HU}~HZ}~HM}~HQ}~HO}~HB}~HW}~HV}~HS}~HI}~HN}~HL}~HJ}~HM}~HV}~HP}~HQ}~HR}~HN}~HO}~HL}~HP}~HP}~HQ}~HI}~HF}~HV}~HR}~HJ}~HH}~HM}~HN}~HZ}~HS}~HK}~HT}~HP}~}~HI}~HS}~HW}~HK}~HN}~H[}~HJ}~HX}~HS}~HS}~HM}~HM}~HP}~HP}~HP}~HO}~HJ}~HO}~HO}~HP}~HL}~HO}~HQ}~H[}~HQ}~HP}~HR}~HR}~HI}~HK}~HP}~HL}~HQ}~HQ}~HQ}~HJ}~HR}~HP}~HN}~HL}~HV}~HO}~HM}~HR}~HX}~HL}~HE}~HL}~HV}~HSHX}~HY}~HM}~HH}~HR}~HP}~HM}~HU}~HN}~HT}~HK}~HP}~HZ}~HQ}~HF}~HI}~HU}~HT}~HD}~HR}~HJ}~HS}~HK}~HQ}~HP}~HO}~HH}~HN}~HO}~HQ}~HO}~HQ}~HV}~HS}~HO}~HO}~HQ}~HO}~HK}~HG}~HG}~HI}~HN}~HM}~HK}~HQ}~HK}~HM}~HN}~HJ}~}~HP}~HJ}~HN}~HJ}~HF}~HH}~H\}~HQ}~HO}~HI}~HO}~HO}~HM}~HM}~HH}~HL}~HM}~HM}~HO}~HN}~HN}~HG}~HR}~HM}~HM}~HH}~HO}~HO}~HR}~HF}~HR}~HQ}~HT}~HS}~HL}~HR}~HD}~HN}~HM}~HQ}~HO}~HM}~HO}~HB}~HL}~HI}~HK}~HS}~HQ}~HRHV}~HU}~HP}~HR}~HL}~HQ}~HS}~HT}~HM}~HX}~HM}~HH}~HS}~HI}~HT}~HO}~HJ}~HX}~HO}~HJ}~HT}~HM}~HQ}~HR}~HN}~HM}~HQ}~H\}~HB}~HP}~HF}~HN}~HN}~HN}~HL}~HT}~HO}~HK}~H[}~HM}~HJ}~HQ}~HP}~HW}~HI}~HM}~HL}~HT}~HI}~HR}~}~HQ}~H]}~HM}~HM}~HV}~HM}~HN}~HN}~HT}~HK}~HN}~HK}~HW}~HK}~HJ}~HK}~HO}~HH}~HS}~HQ}~HL}~HM}~HJ}~HT}~HG}~HO}~HP}~HN}~HH}~HT}~HJ}~HP}~HR}~HN}~HK}~HI}~HN}~HR}~HP}~HM}~HQ}~HQ}~HN}~HL}~HJ}~HE}~HS}~HQ}~HH}~HQHU}~HN}~HL}~HO}~HT}~HW}~HX}~H[}~HG}~HH}~HN}~HO}~HS}~HI}~HT}~HO}~HG}~HM}~HN}~HO}~HL}~HM}~HV}~HT}~HV}~HT}~HJ}~HM}~HF}~HN}~HT}~HJ}~HP}~HK}~HU}~HR}~HQ}~HX}~HX}~HO}~HS}~HI}~HM}~HK}~HN}~HO}~HF}~HM}~HN}~HN}~}~HK}~HE}~HI}~HL}~HD}~HO}~H~}~H{}~H[}~HK}~HG}~HL}~HJ}~HU}~HJ}~HO}~HU}~HI}~HW}~HD}~HN}~HN}~HU}~HK}~HO}~HR}~HO}~HS}~HS}~HO}~HX}~HN}~HR}~HS}~HS}~HT}~HO}~HO}~H]}~HW}~HN}~HK}~HP}~HG}~HT}~HC}~HP}~HT}~HV}~HWHR}~HN}~HV}~HL}~HO}~HT}~H~}~J~}~H~}~HK}~HM}~HR}~HN}~HS}~HJ}~HY}~HY}~HK}~HH}~HM}~HK}~HB}~HS}~HL}~HM}~HM}~HP}~HH}~HQ}~HM}~HN}~HO}~HK}~HQ}~HS}~HS}~HF}~HL}~HQ}~HL}~HU}~HN}~HH}~HI}~HK}~HF}~HK}~HN}~HP}~HN}~}~HM}~HR}~HV}~HM}~HQ}~H~}~M }~M#}~H~}~HP}~H]}~HZ}~HW}~HO}~HU}~HR}~HM}~HL}~HQ}~HS}~HM}~HL}~HS}~HG}~HL}~HM}~HH}~HP}~HS}~HO}~HF}~HC}~HH}~HJ}~HQ}~HK}~HR}~HL}~HM}~HN}~HN}~HT}~HG}~HR}~HL}~HM}~H\}~HQ}~HJ}~HJHL}~HK}~HO}~HO}~HS}~HX}~Jm}~S }~J~}~HT}~HU}~HN}~HY}~H[}~HN}~HT}~HB}~HJ}~HG}~HD}~HS}~HY}~HN}~HO}~HL}~HL}~HR}~HO}~HP}~HO}~HV}~HP}~HS}~HN}~HX}~HE}~HL}~HW}~HP}~HR}~HJ}~HL}~HP}~HI}~HL}~HO}~HS}~HN}~HN}~HW}~}~HU}~HW}~HG}~HS}~HQ}~H~}~M7}~M}}~H~}~HV}~HL}~HO}~H`}~HV}~HL}~HK}~HO}~HR}~HW}~HM}~H]}~HJ}~HW}~HU}~HT}~HM}~HK}~HL}~HJ}~HR}~HS}~HU}~HM}~HH}~HS}~HL}~HS}~HT}~HQ}~HS}~HR}~HD}~HO}~HQ}~HR}~HV}~HM}~HS}~HO}~HOHT}~HS}~HL}~HE}~HM}~HP}~I }~J~}~H~}~HM}~HM}~HR}~HF}~HV}~HR}~HO}~HN}~HW}~HN}~HX}~HT}~HV}~Hi}~H~}~H_}~HU}~HR}~HP}~HK}~HR}~HP}~HI}~HN}~HN}~HR}~HH}~HO}~HM}~H^}~HH}~HS}~HP}~HU}~HF}~HN}~HT}~HM}~HR}~HQ}~HQ}~}~HR}~HW}~HJ}~HV}~HL}~HW}~H~}~H~}~HW}~HI}~HX}~HY}~HN}~HT}~HG}~HM}~HD}~HT}~HR}~HI}~HT}~Hd}~JL}~J }~Hj}~HL}~HU}~HT}~HP}~HL}~HO}~HR}~HK}~HO}~HQ}~HO}~HI}~HK}~HM}~HL}~HN}~HK}~HH}~HK}~HG}~HN}~HO}~HK}~HP}~HIHL}~HK}~HO}~HV}~HO}~HT}~HR}~HN}~HJ}~HU}~HR}~HO}~HS}~HK}~HR}~HS}~HM}~HR}~HL}~HN}~HM}~HU}~J=}~Q }~J }~HX}~H[}~HQ}~HQ}~HM}~HQ}~HL}~HK}~HR}~HU}~HO}~HP}~HL}~HE}~HV}~HM}~HQ}~HS}~H[}~HQ}~HV}~HG}~HI}~HM}~HS}~}~HR}~HR}~HS}~HJ}~HG}~HT}~HP}~HQ}~HK}~HC}~HM}~HN}~HG}~HQ}~HR}~HS}~HF}~HK}~HO}~HX}~HM}~H~}~Q }~P~}~H~}~HN}~HP}~HQ}~HI}~HR}~HZ}~HD}~HO}~HJ}~HI}~HX}~HB}~HM}~HM}~HN}~HO}~HR}~HW}~HW}~HR}~HU}~HN}~HM}~HW}~HJHQ}~HU}~HS}~HL}~HP}~HL}~HN}~HF}~HS}~HU}~HW}~HL}~HX}~HR}~HD}~HV}~HO}~HO}~HO}~HU}~HO}~HS}~J }~P~}~J7}~HW}~HN}~HJ}~HQ}~HL}~HP}~HI}~HU}~HM}~HP}~HO}~HS}~HK}~HL}~HM}~HK}~HI}~HV}~HD}~HR}~HF}~HG}~HH}~HG}~HM}~}~HO}~HI}~HF}~HL}~HQ}~HM}~HK}~HU}~HT}~HP}~HJ}~HM}~HM}~HJ}~HG}~HM}~HF}~HJ}~HP}~H]}~HR}~HY}~J }~J }~Hc}~HR}~HP}~HI}~HM}~HI}~HD}~HK}~HG}~HQ}~H^}~HW}~HN}~HC}~HJ}~HS}~HI}~HM}~HO}~HJ}~HJ}~HT}~HR}~HQ}~HK}~HSHO}~HP}~HK}~HL}~HU}~HQ}~HO}~HN}~HT}~HS}~HG}~HR}~HF}~HN}~HR}~HT}~HQ}~HF}~HL}~HG}~HS}~HR}~Hc}~H~}~H\}~HU}~HR}~HO}~HS}~HQ}~HO}~HO}~HU}~HS}~HW}~HL}~HQ}~H[}~HT}~HQ}~HO}~HW}~HR}~HK}~HS}~HZ}~HU}~HN}~HO}~HH}~}~HP}~HO}~HO}~HR}~HM}~HJ}~HK}~HE}~HV}~HM}~HO}~HR}~HL}~HF}~HP}~HQ}~HT}~HX}~HJ}~HQ}~HI}~HM}~HO}~HW}~HR}~HP}~HQ}~HL}~HP}~HU}~HM}~HH}~HU}~HM}~HP}~HO}~HJ}~HX}~HG}~HL}~HL}~HK}~HS}~HO}~HI}~HS}~HK}~HQ}~HN}~HPHK}~HT}~HV}~HU}~HR}~HI}~HO}~HR}~H[}~HR}~HG}~HN}~HR}~HN}~HS}~HQ}~HR}~HN}~HP}~HO}~HO}~HV}~HG}~HT}~HM}~HP}~HN}~HO}~HL}~HH}~HN}~HF}~HX}~HL}~HD}~HZ}~HV}~HP}~HG}~HN}~HF}~HM}~HM}~HV}~HS}~HB}~HU}~HI}~HR}~HO}~}~HQ}~HP}~HT}~HN}~HS}~HN}~HW}~HM}~HI}~HO}~HT}~HU}~HS}~HT}~HH}~HR}~HO}~HK}~HL}~HU}~HJ}~HU}~HJ}~HE}~HJ}~HL}~HR}~HU}~HM}~HM}~HK}~HK}~HN}~HM}~HT}~HN}~HM}~HE}~HQ}~HP}~HK}~HN}~HO}~HT}~HS}~HQ}~HI}~HP}~HO}~HPHT}~HR}~HL}~HJ}~HJ}~HH}~HO}~HZ}~HX}~HM}~HK}~HH}~HP}~HS}~HV}~HK}~HQ}~HT}~HN}~HQ}~HS}~HX}~HX}~HM}~HJ}~HV}~HK}~HP}~HH}~HD}~HS}~HP}~HX}~HI}~HO}~HN}~HS}~HR}~HY}~HP}~HV}~HR}~HN}~HR}~HN}~HW}~HS}~HK}~HQ}~HM}~}~HN}~HR}~HP}~HR}~HQ}~HX}~HT}~HN}~HD}~HM}~HQ}~HL}~HR}~HC}~HM}~HO}~HM}~HU}~H[}~HO}~HL}~HK}~HI}~H\}~HL}~HM}~HJ}~HU}~HR}~HL}~HZ}~HJ}~HF}~HT}~HP}~HU}~HR}~HX}~HP}~HP}~HO}~HO}~HH}~HW}~HO}~H[}~HM}~HO}~HJ}~HJHV}~HN}~HQ}~HT}~HP}~HN}~HS}~HK}~HM}~HP}~HM}~HM}~HW}~HM}~HM}~HE}~HP}~HY}~HX}~HT}~HM}~HW}~HO}~HZ}~HX}~HM}~HU}~HQ}~HT}~HV}~HJ}~HJ}~HT}~HW}~HF}~HN}~HM}~HP}~HF}~HM}~HS}~HO}~HL}~HU}~HP}~HT}~HS}~HP}~HL}~HK}~}~HH}~HU}~HO}~HQ}~HQ}~HF}~HQ}~HG}~HP}~HR}~HI}~HL}~HS}~HO}~HK}~HN}~HI}~HN}~HH}~HL}~HM}~HR}~HV}~HP}~HQ}~HS}~HQ}~HM}~HP}~HT}~HJ}~HK}~HG}~HL}~HL}~HM}~HI}~HM}~HT}~HO}~HP}~HL}~HT}~HL}~HJ}~HJ}~HK}~HQ}~HO}~HQHO}~HK}~HN}~HL}~HR}~HN}~H[}~HT}~HG}~HP}~HQ}~HH}~HL}~HQ}~HX}~HW}~HS}~HK}~HV}~HS}~HN}~HS}~HR}~HE}~HG}~HR}~HK}~HK}~HK}~HS}~HR}~HO}~HH}~HO}~HR}~HR}~HM}~HM}~HL}~HK}~HO}~HT}~HW}~HN}~HT}~HP}~HQ}~HV}~HN}~HK}~}~HT}~HT}~HY}~HF}~HO}~HK}~HH}~HO}~HS}~HP}~HR}~HP}~HO}~HR}~HR}~HU}~HT}~HI}~HM}~HV}~HP}~HV}~HR}~HH}~HK}~HV}~HN}~HD}~HO}~HO}~HM}~HN}~HO}~HL}~HH}~HQ}~HQ}~HJ}~HT}~HT}~HI}~HU}~HV}~HY}~HF}~HJ}~HO}~HM}~HU}~HQHO}~HQ}~HF}~HV}~HO}~HO}~HP}~HW}~HS}~HV}~HI}~HK}~HX}~HS}~HO}~HW}~HP}~HG}~HK}~HV}~HK}~HX}~HZ}~HK}~HM}~HD}~HJ}~HP}~HS}~HE}~H[}~HN}~HI}~HW}~HO}~HN}~HI}~HH}~HS}~HL}~HN}~HM}~HH}~HU}~HU}~HM}~HE}~HQ}~HO}~HT}~}~HO}~HL}~HL}~HO}~HL}~HN}~HH}~HH}~HQ}~HP}~HN}~HR}~HU}~HJ}~HP}~HH}~HY}~HN}~HO}~HN}~HS}~HL}~HO}~HJ}~HI}~HU}~HO}~HL}~HP}~HQ}~HK}~HM}~HO}~HM}~HN}~HL}~HO}~HJ}~HP}~HP}~HM}~HR}~HT}~HW}~HU}~HN}~HI}~HU}~HO}~HLHE}~HM}~HK}~HV}~HP}~HR}~HR}~HG}~HK}~HH}~HM}~HR}~HP}~HB}~HG}~HH}~HT}~HV}~HM}~HN}~HK}~HO}~HS}~HR}~HT}~HO}~HH}~HQ}~HM}~HN}~HJ}~HJ}~HU}~HZ}~HP}~HK}~HR}~HT}~HH}~HN}~HO}~HI}~HJ}~HG}~HJ}~HQ}~HE}~HO}~HP}~HH}~}~HO}~HQ}~HO}~HY}~HR}~HM}~HS}~HO}~HP}~HS}~HO}~HE}~HQ}~HG}~HI}~HI}~HU}~HU}~HT}~HM}~HQ}~HD}~HN}~HU}~HK}~HN}~HN}~HP}~HW}~HJ}~HH}~HE}~HW}~HN}~HD}~HW}~HK}~HS}~HU}~HO}~HJ}~HM}~HJ}~HP}~HL}~HQ}~HV}~HS}~HN}~HUHL}~HX}~HR}~HU}~HM}~HP}~HM}~HO}~HM}~HN}~HI}~HY}~HL}~HE}~HP}~HR}~HT}~HJ}~HS}~HS}~HC}~HH}~HU}~HM}~HO}~HO}~HL}~HW}~HM}~HU}~HK}~HL}~HH}~HT}~HN}~HO}~HQ}~HH}~HK}~HP}~HK}~HR}~HI}~HF}~HL}~HN}~HS}~HR}~HY}~HH}~}~HO}~HT}~HR}~HM}~HU}~HS}~HO}~HN}~HR}~HS}~HK}~HP}~HN}~HR}~HI}~HT}~HP}~HJ}~HQ}~HH}~HQ}~HW}~HK}~HJ}~HF}~HN}~HL}~HW}~HT}~HP}~HK}~HK}~HN}~HO}~HV}~HM}~HO}~HM}~HM}~HM}~HQ}~HG}~HL}~HP}~HM}~HV}~HJ}~HO}~HU}~HLHQ}~HH}~HQ}~HL}~HP}~HP}~HI}~HV}~HT}~HV}~HT}~HO}~HK}~HS}~HN}~HS}~HO}~HM}~HQ}~HP}~HO}~HM}~HW}~HY}~HG}~HM}~HT}~HQ}~HR}~HO}~HO}~HX}~HN}~HM}~HT}~HK}~HL}~HP}~HL}~HO}~HP}~HX}~HP}~HM}~HP}~HD}~HM}~HI}~HW}~HL}~}~HD}~HP}~HM}~HQ}~HP}~HO}~HR}~HV}~HN}~HO}~HO}~HW}~HV}~HM}~HI}~HD}~HM}~HW}~HT}~HL}~HO}~HO}~HQ}~HX}~HP}~H\}~HE}~HO}~HJ}~HS}~HQ}~HR}~HZ}~HN}~HM}~HU}~HJ}~HJ}~HD}~HG}~HP}~HL}~HO}~HP}~HM}~HP}~HR}~HT}~HL}~HQHO}~HJ}~HP}~HE}~HQ}~HV}~HT}~HU}~HH}~HP}~HO}~HV}~HR}~HV}~HG}~HG}~HN}~HQ}~HK}~HK}~HL}~HJ}~HL}~HJ}~HK}~HQ}~HL}~HR}~HQ}~HP}~HO}~HM}~HX}~HI}~HN}~HQ}~HM}~HS}~HL}~HP}~HM}~HX}~HW}~HT}~HW}~HR}~HS}~HJ}~HJ}~HF}~}~HJ}~HP}~HJ}~HU}~HP}~HR}~HK}~HK}~HN}~HQ}~HM}~HT}~HS}~HK}~HR}~HF}~HM}~HV}~HL}~HM}~HW}~HK}~HH}~HN}~HS}~HF}~HI}~HR}~HM}~HK}~HK}~HL}~HN}~HV}~H~}~H~}~HT}~HQ}~HM}~HI}~HU}~HH}~HX}~HU}~HE}~HN}~HN}~HR}~HQ}~HCHI}~HL}~HJ}~HU}~HN}~HQ}~HL}~HO}~HQ}~HF}~HG}~HP}~HG}~HU}~HQ}~HN}~HV}~HH}~HK}~HD}~HN}~HR}~HJ}~HL}~HO}~HO}~HR}~HL}~HO}~HR}~HW}~HS}~HL}~HQ}~I }~K@}~I }~HL}~HD}~HM}~HI}~HE}~HU}~HN}~HN}~HO}~HJ}~HQ}~HO}~HV}~}~HS}~HP}~HT}~HO}~HL}~HP}~HQ}~HO}~HO}~HS}~H~}~Hy}~HL}~HT}~HL}~HO}~HH}~HO}~HC}~HT}~HO}~HS}~HW}~HL}~HN}~HG}~HL}~HJ}~HT}~HM}~HP}~HN}~HY}~H~}~O }~O2}~H~}~HV}~HW}~HN}~HO}~HP}~HI}~HI}~HR}~HS}~HO}~HL}~HL}~HQHM}~HV}~HO}~HR}~HO}~HH}~HL}~HT}~HQ}~HG}~H~}~J=}~I }~HP}~HV}~HF}~HL}~HV}~HM}~HS}~HP}~HO}~HG}~HY}~HU}~HS}~HI}~HI}~HK}~HU}~HL}~HU}~HM}~HH}~KX}~V~}~K7}~H]}~HO}~HR}~HO}~HN}~HN}~HP}~HT}~HS}~HO}~HQ}~HO}~HY}~}~HG}~HP}~HU}~HI}~HP}~HW}~HW}~HU}~HO}~Hx}~L~}~L~}~Hz}~HO}~HH}~HP}~HP}~HQ}~HW}~HR}~HJ}~HQ}~HW}~HS}~HM}~HM}~HE}~HF}~HJ}~HT}~HQ}~HT}~HJ}~H~}~O }~O }~H~}~HE}~HN}~HT}~HN}~HN}~HQ}~HR}~HT}~HK}~HT}~HT}~HP}~HRHW}~HQ}~HH}~HP}~HJ}~HR}~HT}~HJ}~HP}~HS}~J3}~Q }~J.}~HW}~HK}~HL}~HK}~HR}~HR}~HM}~HS}~HU}~HP}~HS}~HQ}~HT}~HH}~HM}~H]}~HS}~HM}~HT}~HR}~HU}~I }~Kk}~I }~HX}~HV}~HH}~HV}~HO}~HQ}~HJ}~HK}~HC}~HK}~HK}~HP}~HH}~}~HS}~HN}~HU}~HN}~HM}~HT}~HH}~HL}~HQ}~Hx}~Lm}~L`}~H~}~HK}~HN}~HS}~HX}~HT}~HN}~HL}~HP}~HK}~HN}~HU}~HQ}~HW}~HE}~HK}~HN}~HM}~HR}~HH}~HL}~HS}~H~}~H~}~HR}~HN}~HS}~HR}~HP}~HJ}~HJ}~HW}~HW}~HP}~HR}~HJ}~HQ}~HQHR}~HQ}~HT}~HL}~HH}~HR}~HP}~HN}~HS}~HR}~H~}~J?}~H~}~HO}~HX}~HI}~HP}~HW}~HU}~HM}~HE}~HJ}~HI}~HO}~HR}~HT}~HE}~HI}~HO}~HK}~HN}~HO}~HY}~HT}~H\}~HU}~HN}~HO}~HK}~HN}~HM}~HW}~HM}~HS}~HO}~HK}~HR}~HN}~HS}~HN}~}~HO}~HQ}~HO}~HS}~HQ}~HO}~HI}~HQ}~HO}~HP}~H{}~Hz}~HX}~HD}~HS}~HR}~HJ}~HT}~HJ}~HQ}~HR}~HM}~HL}~HX}~HX}~HP}~HW}~HR}~HU}~HR}~HM}~Hd}~HK}~HQ}~HP}~HE}~HI}~HT}~HO}~HH}~HU}~HQ}~HR}~HK}~HK}~HM}~HV}~HT}~HG}~HPHS}~HP}~HR}~HI}~HT}~HT}~HO}~HU}~HI}~H[}~HK}~H_}~HL}~HP}~HK}~HK}~HM}~HK}~HM}~HL}~HM}~HP}~HS}~HQ}~HK}~Ha}~HN}~HS}~HK}~HF}~HS}~HE}~HH}~HO}~HO}~HH}~HR}~HM}~HO}~HG}~HO}~HX}~HK}~HN}~HQ}~HY}~HV}~HO}~HX}~HN}~}~HJ}~HR}~HI}~HJ}~HR}~HL}~HM}~HN}~HS}~HL}~HK}~HO}~HF}~HU}~HQ}~HS}~HN}~HF}~HK}~HQ}~HO}~HK}~HQ}~HM}~HL}~HO}~HV}~HS}~HN}~HI}~HO}~HP}~HP}~HV}~HX}~HN}~HJ}~HM}~HN}~HL}~HL}~HO}~HR}~HM}~HO}~HL}~HO}~HP}~HP}~HGHQ}~HG}~HO}~HP}~HY}~HT}~HJ}~HU}~HR}~HR}~HO}~HH}~HT}~HF}~HE}~HI}~HK}~HK}~HN}~HF}~HU}~HI}~HM}~HT}~HP}~HK}~HR}~HS}~HC}~HN}~HM}~HO}~HT}~HC}~HH}~HX}~HL}~HJ}~HP}~HQ}~HR}~HO}~HT}~HN}~HN}~HL}~HO}~HL}~HO}~HN}~}~HV}~HR}~HD}~HD}~HN}~HG}~HH}~HP}~HM}~HO}~HN}~HR}~HS}~HU}~HJ}~HP}~HR}~HN}~HK}~HQ}~HZ}~HP}~HO}~HO}~HV}~HL}~HL}~HS}~HT}~HO}~HV}~HS}~HM}~HK}~HI}~HM}~HI}~HM}~HP}~HI}~HL}~HR}~HP}~HT}~HS}~HK}~HI}~HI}~HP}~HOHO}~HQ}~HM}~HQ}~HM}~HL}~HU}~HS}~HW}~HR}~HS}~HP}~HK}~HM}~HO}~HF}~HO}~HI}~HJ}~HL}~HJ}~HK}~HR}~HJ}~HJ}~HE}~HR}~HR}~HI}~HF}~HN}~HT}~HL}~HT}~HR}~HK}~HY}~HM}~HV}~HN}~HG}~HR}~HQ}~HO}~HU}~HP}~HU}~HE}~HO}~HG}~}~HN}~HN}~HR}~HR}~HK}~HL}~HS}~HP}~HM}~HS}~HU}~HV}~HK}~HI}~HP}~HM}~HO}~HN}~HE}~HN}~HK}~HT}~HQ}~HL}~HK}~HM}~HM}~HS}~HN}~HJ}~HY}~HQ}~HP}~HO}~HX}~HT}~HR}~HS}~HP}~HS}~HL}~HN}~HL}~HP}~HM}~HN}~HJ}~HS}~HK}~HRHG}~HP}~HO}~HI}~HL}~HO}~HQ}~HM}~HP}~HP}~HM}~HH}~HP}~HX}~HT}~HN}~HS}~HN}~HK}~HM}~HS}~HR}~HS}~HW}~HR}~HW}~HY}~HQ}~HS}~HW}~HS}~HQ}~HV}~HP}~HO}~HJ}~H[}~HK}~HR}~HS}~HR}~HS}~HM}~HV}~HA}~HJ}~HT}~HT}~HO}~HP}~}~HS}~HQ}~HQ}~HR}~HR}~HL}~HQ}~HH}~HY}~HS}~HR}~HG}~HQ}~HT}~HM}~HK}~HX}~HM}~HQ}~HQ}~HU}~HL}~HL}~HQ}~HS}~HN}~HJ}~HU}~HB}~HI}~HQ}~HQ}~HR}~HR}~HP}~HU}~HM}~HX}~HR}~HN}~HI}~HU}~HQ}~HM}~HQ}~HW}~HL}~HH}~HT}~HXHP}~HN}~HO}~HG}~HN}~HS}~HO}~HM}~HO}~HL}~HP}~HJ}~HU}~HN}~HM}~HJ}~HJ}~HS}~HW}~HO}~HG}~HH}~HT}~HM}~HO}~HL}~HX}~HM}~HK}~HT}~HT}~HR}~HH}~HO}~HJ}~HN}~HT}~HO}~HL}~HK}~HU}~HL}~HR}~HP}~HF}~HO}~HH}~HG}~HX}~HO}~}~HK}~HT}~HQ}~HS}~HL}~HK}~HN}~HU}~HL}~HP}~HY}~HP}~HK}~HQ}~HX}~HK}~HQ}~HL}~HK}~HO}~HV}~HG}~HL}~HO}~HU}~HM}~HV}~HR}~HM}~HT}~HS}~HP}~HG}~HP}~HR}~HR}~HV}~HG}~HL}~H[}~HL}~HT}~HT}~HO}~HN}~HT}~HR}~HR}~HT}~HRHU}~HP}~HM}~HO}~HQ}~HJ}~HO}~HT}~HJ}~HR}~HT}~HO}~HK}~HI}~HR}~HL}~HN}~HF}~HF}~HG}~HP}~HS}~HE}~HO}~HL}~HK}~HT}~HQ}~HE}~HU}~HM}~HL}~HO}~HE}~HF}~HJ}~HT}~HI}~HK}~HV}~HL}~HS}~HK}~HG}~HY}~HT}~HO}~HV}~HU}~HN}~}~HR}~HQ}~HT}~HN}~HO}~HK}~HL}~HL}~HL}~HL}~HP}~HK}~HP}~HS}~HR}~HK}~HJ}~H[}~HQ}~HF}~HV}~HO}~HI}~HK}~HJ}~HL}~HS}~HG}~HR}~HO}~HN}~H@}~HG}~HL}~HN}~HM}~HO}~HO}~HO}~HN}~HT}~HO}~HF}~HL}~HR}~HP}~HU}~HT}~HI}~HQHM}~HQ}~HV}~HS}~HM}~HL}~HK}~HR}~HM}~HO}~HR}~HF}~HX}~HE}~HS}~HB}~HN}~HE}~HW}~HU}~HS}~HU}~HO}~H[}~HJ}~HR}~HE}~HQ}~HT}~HJ}~HK}~HI}~HL}~HT}~H]}~HN}~HL}~HF}~HK}~HS}~HK}~HO}~HT}~HR}~HO}~HJ}~HM}~HJ}~HC}~HJ}~}~HM}~HN}~HN}~HS}~HP}~HS}~HM}~HU}~HI}~HL}~HT}~HJ}~HQ}~HQ}~HM}~HP}~HN}~HZ}~HN}~HT}~HI}~HH}~HB}~HO}~HK}~HL}~HO}~HL}~HT}~HJ}~HP}~HU}~HI}~HU}~HT}~HZ}~HE}~HQ}~HR}~HP}~HO}~HP}~HM}~HK}~HP}~HL}~HN}~HQ}~HJ}~HSHP}~HP}~HH}~HN}~HQ}~HL}~HM}~HO}~HN}~HO}~HR}~HF}~HJ}~HR}~HS}~HS}~HQ}~HP}~HJ}~HT}~HJ}~HM}~HU}~HN}~HV}~HO}~HH}~HT}~HL}~HD}~HQ}~HP}~HR}~HM}~HM}~HN}~HH}~HS}~HT}~HN}~HE}~HO}~HT}~HM}~HU}~HU}~HL}~HM}~HB}~HK}~}~HQ}~HK}~HV}~HG}~HI}~HN}~HN}~HH}~HQ}~HP}~HR}~HR}~HV}~HQ}~HR}~HL}~HU}~HQ}~HH}~HT}~HJ}~HT}~HT}~HL}~HM}~HS}~HT}~HN}~HL}~HQ}~HO}~HO}~HJ}~HL}~HK}~H^}~HT}~HO}~HS}~HY}~HJ}~HF}~HQ}~HG}~HM}~HO}~HF}~HO}~HT}~HMHR}~HR}~HT}~HJ}~HU}~HO}~HR}~HK}~HD}~HM}~HL}~HR}~HD}~HP}~HP}~HQ}~HT}~HX}~HN}~HZ}~HL}~HF}~HO}~HR}~HU}~HM}~HM}~HS}~HQ}~HI}~HV}~HR}~HI}~HL}~HG}~HX}~HL}~HJ}~HW}~HR}~HN}~HN}~HL}~HN}~HN}~HT}~HJ}~HP}~HP}~HO}~}~HN}~HO}~HJ}~HM}~HT}~HU}~HQ}~HS}~HL}~HP}~HS}~HQ}~HO}~HP}~HQ}~HK}~HA}~HH}~HM}~HQ}~HH}~HS}~HN}~HW}~HU}~HS}~HU}~HP}~HE}~HM}~HM}~HS}~HQ}~HQ}~HV}~HK}~HM}~HL}~HU}~HP}~HL}~HQ}~HW}~HL}~HU}~HT}~HX}~HZ}~HT}~HPHN}~HP}~HO}~HM}~HM}~HS}~H\}~HS}~HL}~HO}~HW}~HT}~HI}~HL}~HO}~HL}~HJ}~HF}~HQ}~HM}~HJ}~HK}~HR}~HV}~HO}~HQ}~HI}~HN}~HQ}~HJ}~HM}~HN}~HO}~HO}~HJ}~HH}~HP}~HS}~HL}~HO}~HG}~HV}~HM}~HQ}~HD}~HR}~HH}~HI}~HS}~HQ}~}~HV}~HR}~HY}~H_}~HM}~HN}~HJ}~HW}~HH}~HS}~HJ}~HU}~HP}~HN}~H\}~HM}~HQ}~HM}~HY}~HK}~HK}~HE}~HB}~HO}~HO}~HO}~HS}~HL}~HP}~HP}~HP}~HN}~HR}~HN}~HX}~HM}~HT}~HP}~HJ}~HN}~HI}~HJ}~HN}~HU}~HI}~HO}~HS}~HK}~HU}~HQHM}~HV}~HV}~HO}~HR}~HN}~HO}~HS}~HS}~HI}~HK}~HO}~HM}~HO}~HN}~HV}~HG}~HN}~HL}~HR}~HO}~HR}~HQ}~HP}~HT}~HI}~HO}~HM}~HQ}~HM}~HT}~HL}~HK}~HY}~HJ}~HS}~HT}~HL}~HO}~HL}~HU}~HW}~HS}~HU}~HO}~HM}~HL}~HP}~HU}~HP}~}~HJ}~HV}~HJ}~HH}~HM}~HM}~HK}~HJ}~HR}~HX}~HN}~HG}~HK}~HS}~HN}~HO}~HP}~HK}~HC}~HL}~HQ}~HR}~HT}~HL}~HI}~HL}~HR}~HJ}~HS}~HD}~HL}~HZ}~HP}~HV}~HM}~HQ}~HJ}~HK}~HG}~HO}~HL}~HM}~HQ}~HL}~HP}~HI}~HJ}~HF}~HV}~HVHL}~HV}~HS}~HP}~HP}~HT}~HH}~HV}~HR}~HQ}~HZ}~HK}~HK}~HO}~HQ}~HO}~HS}~HM}~HP}~HQ}~H^}~HM}~HL}~HM}~HJ}~HO}~HM}~HM}~HU}~HP}~HR}~HH}~HS}~HM}~HG}~HK}~HR}~HS}~HW}~HQ}~HJ}~HU}~HP}~HR}~HZ}~HM}~HK}~HM}~HY}~HU}~}~HT}~HL}~HN}~HY}~HQ}~HN}~HV}~HP}~HY}~HL}~HP}~HP}~HV}~HG}~HO}~HF}~HP}~HI}~HV}~HH}~HS}~HK}~HM}~HO}~HH}~HL}~HI}~HI}~HQ}~HR}~HP}~HU}~HT}~HY}~HO}~HN}~HR}~HS}~HV}~HO}~HQ}~HM}~HO}~HT}~HJ}~HY}~HV}~HN}~HE}~HPHJ}~HH}~HO}~HH}~HO}~HN}~HO}~HO}~HJ}~HT}~HS}~HQ}~HL}~HJ}~HQ}~HM}~HQ}~HP}~HG}~HT}~HM}~HW}~HS}~HN}~HP}~HN}~HQ}~HN}~HM}~HV}~HR}~HY}~HN}~HI}~HR}~HV}~HQ}~HR}~HN}~HN}~HI}~HB}~HQ}~HW}~HO}~HM}~HM}~HN}~HL}~HO}~}~HQ}~HI}~HO}~HJ}~HR}~HV}~HI}~HN}~HK}~HM}~HP}~HR}~HX}~HP}~HG}~HQ}~HU}~HT}~HQ}~HT}~HU}~HN}~HO}~HP}~HQ}~HR}~HI}~HG}~HS}~HO}~HK}~HS}~HS}~HI}~HJ}~HL}~HP}~HS}~HP}~HT}~HK}~HQ}~HX}~HJ}~HK}~HM}~HP}~HS}~HS}~HSHT}~HN}~H]}~HO}~HL}~HP}~HN}~HX}~HW}~HM}~HO}~HH}~HO}~HO}~HH}~HQ}~HL}~HU}~HR}~HQ}~HQ}~HE}~HR}~HR}~HO}~HV}~HN}~HG}~HW}~HV}~HH}~HL}~HM}~HH}~HN}~HK}~HU}~HU}~HH}~HE}~HM}~HJ}~HJ}~HM}~HN}~HT}~HP}~HL}~HH}~HP}~}~HR}~HO}~HN}~HL}~HS}~HN}~HP}~HI}~HM}~HS}~HV}~HU}~HK}~HK}~HU}~HW}~HM}~HR}~HV}~HJ}~HL}~HL}~HP}~HR}~HX}~HM}~HL}~HK}~HT}~HQ}~HG}~HH}~HS}~HX}~HP}~HS}~HW}~HK}~HL}~HM}~HQ}~HO}~HS}~HN}~HO}~HJ}~HK}~HP}~HK}~HRHO}~HW}~HQ}~HH}~HP}~HN}~HZ}~HP}~HP}~HS}~HN}~HR}~HM}~HP}~HH}~HR}~HR}~HJ}~HH}~HO}~HP}~HM}~HK}~HT}~HX}~HO}~HU}~HS}~HJ}~HT}~HP}~HX}~HV}~HS}~HM}~HP}~HN}~HP}~HM}~HP}~HH}~HH}~HN}~HO}~HR}~HS}~HM}~HY}~H=}~HV}~}~HK}~HN}~HQ}~HL}~HJ}~HS}~HT}~HX}~HO}~HM}~HV}~HK}~HP}~HS}~HQ}~HJ}~HL}~H^}~HS}~HM}~HR}~HJ}~HP}~HL}~HM}~HJ}~HL}~HU}~HK}~HK}~HV}~HG}~HO}~HL}~HL}~HN}~HN}~HJ}~HO}~HK}~HS}~HQ}~HS}~HQ}~HY}~HH}~HO}~HR}~HO}~HR