SIMPLE  =                    T                                                  BITPIX  =                   16                                                  NAXIS   =                    2                                                  NAXIS1  =                  160                                                  NAXIS2  =                  128                                                  EXPTIME =                   60                                                  DATE-OBS= '2027-01-06T21:01:05'                                                 END                                                                                                                                                                                                                                                                                                                                                                                                                                                                                                                                                                                                                                                                                                                                                                                                                                                                                                                                                                                                                                                                                                                                                                                                                                                                                                                                                                                                                                                                                                                                                                                                                                                                                                                                                                                                                                                                                                                                                                                                                                                                                                                                                                                                                                                                                                                                                                                                              T O P K J N Q H [ M O W P S V R H S O R R U O U L D K Q L N O S H Q O L S P O G K F T N P N M N M X T N M Q N J C P F Q L R R J K K Q L P S M A K M O P V L Q M F L I Q P L T N V M R K O P P J W L N I R R T O R O R N N P S P Q P R L Q Q Q R M P P J G V T W K N N J T P O K O G W [ T N N W H I L Q J K L X P Q M P T S S I J K N L R P O I P M N I O M L H P L O L Q J T I U X Q Q Q L S I U H N D M P O N P K Q T L K U N M P R S O K R S O T N R V P U M S K [ W U V H S G I Q W K Q L Q L U U G K R O T I M O N L R W L E X R S P O R H M S G R M M O P P Y K I H T J O J P O N D M S S U Q P H Q N T V M R R M X V U V Q L T S O S P W T S V P K R P G V L O O N Q M H F V S N O M N I L Q L M Q K W W U N H Q I M K O F Q M L X S M J I I P R L S P O R F P L K H R J Q Q L U N ? B M S I V L L Y Q M O U O P L S O J S L F W G [ H M O U Q O V K T J W P Q R X G V D N H S H L I R S U S M M Y K M K W U O O T L Q J N O J J S K I N R F T M P S O S N P P L R J T L H M I T H I [ P U P T O S J L N I F T Q H P R O N M L M J O Y [ I K T P ? K P R P L X M I U S E U P O O A W M Q I L F Q S P Q T P T R R S L M L [ Y N H O V I > N O I Z E L N Q R K Z M I I T O M T J O R M J O Q T K O R I I R [ X D Q P B S U P H B F F H Q L J I L U K Q H I L K O T U Q P K O S Q Q N J P E M K X O Q T N H K J N L I N P Q N H H G Q O L W M Q J M K O L M O S P T R W ] N Q W R G U O Q P T I N R O L V M P [ M J K I L \ K N R X M F K S T L W L M Q S J M J I [ T J H I X M I P K P W G O Q \ O G R O J P Y L J N P S U S N N S S N P V G R L P K U P O Q M I J O M I K T G O P S H U G F W O O U P I Z N I Z V I E E G J N J R N K Q E P M K M U K I T R X T K P L P N W N G J Q S Q P Q S O H J V K R O J S R J O Q O M K O A R H O N M H O L F U V M G I U S J I O O J I I Y H Q H U S N T K S M P L T H R L R M K L Q M O W L P K W K X T N Q V Q P Y N S K L O N N S J G O S N L Q ] M H L P N P F R N S S I Q U J I U C T V Q O Q L Q P S L V K R I T I N L R R R T S @ H R F P M K S Q R T G J N M O O S N M T G N X J K O N \ R K Q J K X M F O N L F O N L O Q K [ O T R L R G J P M U J U V I I J K N N V S P M R L I F R S N J O L N K P S Q R V U R [ Z P L N S N H O G T O Q L P P R R X R N T O I I Q Q N R U K T N L S Q S M W L R L N K I J R Q U M P S U U T M J M L N P L O N M M Q Y T N V R E V G Q M Q N W R L L R M W H T V K M J N N V N S M P R E N W I T R G K N K O Q I M S O J S D L Z Q N H X N M K F L C V K Q X Q S \ H N S G R R Z P H U U E G L Q Q B S U P P N P R R T K P K L Y N I S Q J G W F N W J Q O S Q N T M S Q N S W V L O P L S L L V R I Z L J Q S F S T U I B G K N T M N U R O U R T I N O H N N N I J V O M M L W R P E P S R V U G W N O O O P M X V J Q T M J O M Z J J N M M M K Y S Q R P P N P Q D Q T N P R T T G S N J P L S P J F J M F J O N [ S J M E N N U L R [ R N A F M Q U V Q O L I O M @ S K S Q H D I U I V Q S O M U I Q U P M J I M Q P L L L M M Q K M Q I P B H R M R G U M P K O Q K M T F R N V N F N Y P L S L P N M P K S E J [ Z Q M L J T R T H P R P B I U [ [ I Q N P X O M T T P M H J J G C V S N Q R M G J S P H T N I P G T Q S N M S Q P R T N N N J L L L P N S V O S H N O J N X Q H M H N J N L M G Q T M T M N M R I T N P L P T N N J L H K M I N M M Q J L I V L O S Q C O Q L S N N K M U T P I N O Q R I Q Y N R Q L Z Q U N U N V O O T G T R N J C O O L N O J T C L C S R G V Y Y P R O G G T V R H F K T V R X L M R H H M M M P J R M P H ] Q L S ] P Q W P W O J K Q L O F Q Q O U P I N J S P R R L S P S S D Q O V O F P N U L R F R L S R J O Q Q N Q I L H T H T M I H E G O N I P O P S O V R V O Q Q V M O M H K M [ F I Z K Q N J T M Q O K R @ M O F L R Q L R K M N H R V Q K S R M R L K S Z L X J R R P Q T Q M J O Y F N K Q L V R O P S K M L I T M P O H H N X U Q O V P U D R P V S B I L B L I N H M O E W P R L H X [ K Q Q P G Q K Q L L O U O R O N R P P M K C J B R Q O O R T I T U X G J L S N Y M Q J R O N K S E G O L L U V K S Q T G Q L R O L P T N E F F L U O V R R L K S D S O Q T K F L N S P S P N O F S P P M N X N L K S P R U N O K L R L P M T U N I Q K P J U I S K M L Q P Q R X O I P V R M R R Y R R N O Q O Y R W N Q L F I N N P P O R J N O Q S L P E O J I S O T K K I O V I N M I O R R O N L L M W P O N O T L G M U V R O K Q P U R T Q R T O O F R I Y N J Q Q I Q R L P O W K Q P P P J H P N U Y F Q N T Q R F M G S P I Y L J L V J L T N O L U M P P J L V S H O X Q N P Q Q Q T J S R P E P X H X L M N M N N L ] P F S S V H X ] R J X I J T I H J U P W M M M P N K W P K N Z Q R R Q P Q I G R K S P V O N J Q S I O R Q X M E X T T O J M L L U H S Y N L T S O T N M H F T K Q R G F J H L P N L M K I H L O R M M K L U T T P Q C J O N S Q R P Q S G R K R Q J O L R Q O N F Z Q K K P O M S Q R Q O M O L V E N H I N K O O Q T M Q O R R O R L J O S H \ L R L P R N K P O I Q V O L U T P S F N H L P I F P R Z M Q R O V O H J L S U Q J N M K I P L S K J P Q E O O U K I L Y O L R J I P Q E O P N O N P U U Y Q N J M P N M N J M R K K S K L P R S Y C V X P T Q I Q E R P T Q K Q H I P O U P V U G S V S > R K R N T W S H F ^ K Q Q S V T N M D S S P S V J J P S > S M G O S X Q K T Q L R T M D Q R K E O Q L D F S K K N O V T V Q M O M I P U S N Q F U N O R Q G R V ^ ^ \ R ] E M S P R T Q G J U Q Q N P Q N M Q S L S X Q S O M Q S P U N I F O M V I K F O R G X Q S S P K Q L S [ Q S N X F P M N F D O N M P N T J Q P G M P P M O S P R K L U P K J P O Q O I I I P T Q V O J R M H N P S V R P O L Q L L T U S M J R J P P L H J P N I O T K I S [ S N Q B H C L J F R H X R G U I N L S ~ ~!2!  ~ ` P M T K M I N L J Q R R S J J K H J O R W N O M W I N G H R O N N O K J L X R R S R Q W Y P L L H M O X Q K V I C I L P O I V T R K M N U M K R N S M R M R I K R V Q X P V X ` T O P V M P W M T F Q M F T O P R U N Q P W J J I G N L Q N S G Q T J J X G P H U T M Q X M Q R M G P V J J O I W R Q W S R N Q S |!~$[&k$x!~ { J I P V Q V R J X Q M R V N P Q V O O P K M P O R G D K S T S N M N K K Q G V U M U C O N J S W M L T P W K L M H M M I I U H N T S M R L T N L P P K M M S Q L T K J E T j ~! !  p Z N Q H L Q P W R R S Y N T T T J M W N N G M M L K R S M R X M M G ` \ W U M L T O M R B K N H J F M M Q T H K M Q Q P O N Y! $--~3~-l$I!  [ J G T N V Y U Q N R F R R Q O J Q O W W P M I U M L P S N Q D N O J V M J Q N Q N N M L R U X M O N S ^ k d R O L K P S U S O S O Q U R I Q Q R W V O C Q M O O Q I Z ~!V#~$~#~!U ~ L J R X N N W P L Q T X U R G S S R M M V V W O R O P K H K H R ~! !H!  x W J N T S U M N K P H W K L I K J J V E L V I O k!W&z4 =@3V&5!$ V S I N J N K J M S V R R P X M P T I K E N N M P P X Q N X S P V I S I L V M Q P S P Q N H R O P V R ~!-!j!  ~ U W R P V R T K Z P U N O R ] P N N T J S L I L Q O Q W ~#~*%/ *E#e ~ T Q Q N N M S K N N O O J I J I N N L Y U U R M H J W H L Q M ~" % ' % !~ x N K P M P H N T R F L K M O P J M N O T L I N d! $~. 3t-~$C!  T Q O P I P W M S J Q S O A B [ L R \ I L N U V T P R O V M L U D J T R M O R Q J Q L G O K O Z L P ~" %|( %~"  ~ _ D R R T P L N L R J R N N N K N O U N F S S U L Q _! % / 5~/ % !  W P S H H U T R J V T I O N K S L M H S Q P I Q V R ] H Q Q ^! $~.~5~/ % !  V H P X K O Q P K O P J I S M T O S C J I M R S ~!~$~&l${!~ ~ S J O U S Q L Q L V K P U T G M I I I S H V K P P P M K H R L N R J N M L N P M P N O O L L Q J H `! %t0~8 0\%c!& Z K J T K Q O K D N I N G P S R P S I I U J M K W L W ~#q* / *h#a!  T U N P L N L L Q [ N O M L M M [ U I V O M J S U F \ H T M `!_'%6 A 5t'C!X g S N G H R R P U K F U P J N O I H N S R P U N X y! !:!  | U S U S M U R G K P M R P L L U Q I V S M M I O U J R L R O K F V M H M S Q G P I P P P J H G E R P b!G( 8TD~8L( !h j F S U K S J K U K R P N T U R O N R F F V T P O W Q m!/#~% #I!F h Y R P R O H U W L G S N O I R T L Q I U Q N R Z K L ] P R L c! %#/ 6J.v%$!  Y T V S Q M O U O V J M O S U O K E G M Y Q V E N _ X h W R O O N L O K Q G H J W N O T T M P K S S P J M Q I M V K Q R F U E T G K F I M M P O O P Q S I S I L ^! %00j8&0~%~!  Y Y P U R N U Q V K R M X B M I S H R O Q U N @ N O H O ~ ~!  ~ ~ [ H P H N N U K P J L S V D V Y N Q S H P I B P O H M K N L U W ~" % ' % !~ ~ T T R Q P L P Q L F O N J L O K K Q E R I M J Q R T N N L Y U D I D R R W O X S N \ S L K M Y E I F V V O N N O L V T O O Q L M T O S M J U J P J S R V F I P S \ ~" %1'~%~!~ ~ Q Y Q N R X N R M J P N O N L O Z N I V M S X U N O J Y Y T V ` V I R M L T Q L S T L R K O N S N X T V O W M W O M O S Y Z P D N c ~! !A!  ~ W T S T V T J N H X L \ V I I L O S N O K X P V O Y Q S P N S J T B J K V O G R E Y R S R D Y M R D U M P I V N R S H N Q Y V R J Q D M C O X H N T P E T E P V N G ] ~! !}!  ~ ^ W O N E P O I Q R S F S R H H W O L V L P O T I G Q Q O K R O J K J U O G S L Q R Q H O M L L O L J I Q N K T ] L V B H Q F V S O Q R _ \ Z Q M R X N G E P G A N K P N G U N S L S M R X N Q V L U Q Q N M R Q T O U O P R L H K N P J K P H D N T M O K J W I H R N U Q N E I L P Q O K Q [ R W N P W R V T S P L Z _ l [ X G M L P I P [ O I U I H N P R Q S L L Q S Q N O V O T M G M N O K L K P Q Q K U O K M L N L \ T H B R G L R M L W O N S N Q U M G K E P U P Q P U K F R L Q N I M L P H M P L O R Z I L N L W L L M R Y H M T O K M Q R Q T M T L K N M M T Y Q S N J K N L K F K P L P S K V S Y N J V R K I O V M K L S [ V I O H M P O W P I R Q K K O U S R T E U D L S P N G M L O H F T T Q G K O R Q S J G U O R N R R Q Q L O J K H H S V I K E L Q K L T F O H M L L S S O G K M Q V P O D R M O M H G O P L P H L P H O U D M G K L L L M D T O K W M N M J S O J K K I V I R N W Q P F Q N L G Q S K L R N K P [ L Q E U P R K L O G O I V O N P H R R L I Q P O Q J P Q S S N I P R N M G I M S Y K I N S L P T O W M X S N H Q Z H N J M N W Q Q Q L I M M I P Q A H L T Q P U L V H V E K O S K M O Q M I O P N T S X Q K P K L P V N E K Q F P O Y P P O I L L S L W Q R ] Q P N P O L N Q G O J O J M V K M U N N K N U L X P O V F G K G G K O Q O O G P L D N N L J N V N C K R R T H R M X Q K N N V W V N K Q I M P C R E N K Q S Y I S J P I R S E X Q N M K I O L S P L I S Q O Q Q L L T H L R ^ X K F J J P L N X L P N \ F T U O [ K N N O M H Q @ O T P W L N M P K O I F P [ K P S R T G T N N P N R O H M J N L V P K M O G O O V T S H P P N F U A Y G T M L J Y K N Q O W N P P P L K K O N O Z T O P Q U S P M R M P L \ Q P P K U U E R W J P P N M J I L P O N O O Q Q I R U I Z L M P Q O O K B Q W L V O S M I P N N L L J L M L V P P P Q V R W N N O O L K P K P M Q P I M F O V S R L J T H Z M P N T Z J S G K Q T S P L Q I K S K W Y K X N K [ I J G X I S N S O M N M W P R P P P D O Q J U O I O K P T L L O V Q U [ M Q J P P R R R H I Q K G P H L V Q O Q T Q T J Q R L P S N W L L V Q O P M O R L X N L K E S L O V S S X I Y H M O H O R O P O M M U E N T T H K V P N Z F Q I F L I L U J T G D V R W J F S N K L Q K P D O Q H O N P O I Q T O W Q O V S S V O R O N Q N O K K U G P G N I P N P M J K P Q E K ] M P N S J P O P E J F N M J M F M H S \ O Q H O P I P O K O O M V M O H K L B M H M Z O R N O N L G R R M M V M P H H O M O U R R F G R M Q M T V S N L J R X D N N R M P Q O O L M T O R B Q L K I N K N S Y Q M R V S U I P I R L L N Q N S Q T V M O X M M N H D S K I V T P O S J O X R O Q J L T S M V Q K R T N Y M P Q M \ J B P P S F O N F N G N U L Q T H O L K H [ N M S J R Q P P K W U I N M R L K T H I P R U N Q T ] H M G M Q V O M I N V N L T R K U N Q K R W D K P J [ K Q O I H H S G Q Q L W M M J O T J G D O G P O N R H O T P J H P V R R N K K J I J N M R O P N M H Q I Q U N N L W J M E H S Q Q M H L Q U J N K L S O Y T U W N W L T M F J H N N K O P S Q I Q T Q O O G O M J N Q O M L X M E V R T T V L T Y J K M U F J N J T N J R P P K R U M R L Q O X Q X P O T S J I H M J K L N J O N F R M X N R N O Q K Q E O I M L K D P L M N O G I X M K L G G L Q J H U N J M O S U O I N W P D O N M N V U R K I O F R O O U S N S N O O X V N P R M S Q S N T M O Q O O ] L W L N M K N P P G W T S C V P P T L V H W R I N O V I L O O R S R L M O R I N J O M S R L N L S \ J U Y Z Y M K T H U M M K H B P S L L P M L M I P K H L Q W M M N L O U K G Q P S L S G F Q L F Q Q L Q U P N R H J I N K N F N K Z N O P U N X Q M O R Q V J M T Q J O N D U I K J R P S ] Q Z R W I O N U I R U M X L M Q J S P M C L O S S G O L W M P H N P K S P O S F N C P H Q J T Q L K P R M L S M E N J N H T J G J R S L O M M \ Q Q K J O J L Q K L O W O U S Q R S E T I R V J N M U L N Y Y G [ N N U T T B P J N G S D L S V Y J N O O Q L J L I R S O X P P O O V P P T S N N O X I E F L V W Y P T R K J P L I P I I U L P O O S V N W N T W Q R U S W J G H S U Q I J O L L V R N V V [ L X O L ` O V P L K K S O S R P W G M P ] J J I R P Q P T N M L K Q L L J Y R H S M U L M Y H R S S L L S H T K Q R S H R Q D H O G Q W R Y V R M N S J O J O T J S Q L Q E H M J O V T S S S O P L @ M O R L F I V O R K O Q N J W S N K X R T O V Q S S O M K M U P R R P D K P R J P H I L N P N K R O H Q O M M J ^ S H J S M P T U M F R N M T U M L R Y Q L Q O O R T W O J T V I L X T J J N N I T U I V X X Y W N O T S G L M V D Q T O R J I O T I O N X H L N S Q L I U K T L P R L O O P R K K M O M Q F O S I ? K Q M L L L N J K P H O K [ G H N S O J K T P J I L M K O O X V S O M T S Q T I R I H U J R Q O R S O K O R M S U M L R P L M N T M U Q V U S Q E J U T M [ G Q(o%] M M L Q V L C K L R N U M O B P F L L E V V K M J Q G S O [ N Q P V Q G P I O M N S R J R J R U S Q J N G Q T D P I P M K O C L M J N R G Q Q W R N S P F R K N O S X L L P Q Q O H H U Q R N P P P Q L I R R S Z H D O O H J R I T X P B Q M T M K N K O K R H W K W Q R K U T N I M P W L J Q T U K S U L X P K L M N N F$C#h O U M W N L J X J R S D G V S O R O O O I U I O K O U G J K L T Q R J N S J O Q Q L S P V I L U Q M G P Y O L S U K Y L Q M Q K N I N V J D T R U F N G K H F G Y M S G O V I M F L L M Q N M H K P U S T N P X J R M O M O J Q G T M L F S J H P Q ] P R W G M J K J U N V R M P L I O M N I W D U K J G H Q Q ^ J W X N O C Q J H S S I R M U O R J M J N T W R R Q G K T S O K P E K V L P U P Q N O N N S T J S W G N R P F G N L R O T W Q R F M L K G N S T R O N N R S I N U M R P O S S P Q X O J O M U T S I W W L L Q N [ O T P Q X O W W I R J K S S N Z I U P N Z O M H K K P I O R O H R G M Q J Z K U E K V L M Q O K R O L E F P P O Q P T N X K J N Q K I O M L K S S S R L P U Q L L I P K U L M K H J U O M V P N O H J R X S G A L M L N K L S O O X I Y S O K M Q K N N P K O T G V H U J R Q I N O Q R Y [ P R N G Q N K R W N R S R Q J R U N N P K O J O O V S G L T R M S P L N F O U L K H F N M F R X R L [ D M Z S V C P H G O N O F K M L M L V S S X B L U X I J R W O U F Q I P H T K N M S G N K W Q M S I Q O Y T S U O S T T S H V R N O H K T L ] U Q J M U V J T E R J I L K R Q U L M K M K K L K O N K M P T M N W M M E J Q R P S K H N W O R T T S O Q T I U P R O S P T N R T L R J H J K H G O R Z H X W M = K Q H P P L S S V O K M Q N T L N R Q L S P X M X V M L J K V U K O P L H L D O S R P P X Q I M O N N V S P R N Y N P N V R R M N [ R O N G W D S Q K K Q R M N G N F R N P E R Y Q N X N T T N V D G M R Q O L N R P C R M P O Q M I U I [ K O J L U K H I W \ T L K M I J C U O R J L S Z K J J F R T U P O U Z R P X K P I P O O S O K H R W O O O [ T M R O P J U J V G N C Q O T L P W N U S G K U M Q P K M L M J W N M N M J E R P T Y P X O T Z M M W O O M Z R X T M P U S Q L T S V Q J V J H T J W L F T N Y M U P T F T M R S Q O Q L X U M P X T M S N P P L N K P L H O U J O M Q I Q T F R Q S G K P L R G I L L I S L O I K H N N I X N S H N L N M P R L V Q P T Q S S Q Q M M R P L T R J S K Y G S L V L U M S I ] M N T N O U P U L H T U L Q J Q J O K M Q N O N Q O V K I N O L K R J N ^ [ K T N G K P L Q U H R L O Q O X Q W G S T K P V O S K N R S J R P E S G P R R K S K U K U S R R S O U H O O S R U R V M P M R L W K Q O I T Q W M N \ T M P B Q K V V N R K E O T Y T M Y O F S O F K N H S O N S P P O R O P R O W R I R I U N T R I O M S V T P H V L R O H Q K W V H N H D T O I O Q M Q N L O R L N H [ Q H Q J J K T N T O I K U R V R Y G F P J M O W M W U S Q O Q Q Q F R V L O U O P P H W L S J V P I U K N X N S L O S W K P O G W K F V M K N X R Z O K T M R D A J H P P S Q E E [ \ N J I O W Q O H N Q I P H Y S N L X N J M R H P U S U K M R E L Q S O U T P X O Q L O L S O X L Q N O H L H M Q J P J N X R M U S J R P T H E Y U N S O K N P S N L J O N J G I R U P O T L T P K Q M K K M Y O Y M L N O L T O K J L P L P P M P R M T P W P U N N M I V U L O N L E S M I K U V Q P R R I R O G D K Q H P M H R P P U B M G K H L T U V R M I N M K J O K S I R [ T O O N H Q Q I M R N N J M J V U M Z M P X K G R K T O H U N N O K I P J V G N J J Q M E H O V P N H N O O J Q F O M Y K R N M R S W O S P R S M O R E O Q L G O I D I O U T U N U O M N Q V D P N M U O K M N Q N P P P W I J K H R E N W M N G D T W P K H S J U N O J J N M G J I P M L L Q L V T S M N R U L L X L R M U X M M P G M O O L M O N T I Q Y G L P E O P M R W T Q J S S S S J C H H O U K M S O @ O S L S W T M O U P K M L Y H Q T L N I O \ Q J H G K S P _ K Q R G I I F J L J N M S S R P b [ N Q R O O T I R S M N U Q S E O N N E R V S K K L P Q N R R L I P T Q P B J B Q R H P Q S W P K S J U F P N O L G W V T L P U K P K U N M O O V P M Q O F M F M K M Z Q X G U L U P M M H V O J W O L U U L Q G H M Q P L J P J P R I M V Y T M V G T M O N K H S L N Q S D O Q M P Q N P L O S M I W G Y S G N M L T V V u ~!  ~ s T Q X N N S M U T S K P L K P T L L O L P V X R P O M P P G D T M P I R W K L L M D R P L M T Q I P N O S S D W N N T O Z O L W K V W M T I N D S M M W K T S L K O K O S Q Q X L P M \ J E L O I J J S T Q P R O Z P N D M H U P J J J N D W G L P P L O O ^ P G M P P M R X T P L N Q O K J F P K E S Q S V I T O y!=# $~#+!  p H V U R X V P G U G E N M Q O K T K E L E J O L S J C K V Q N L G R T Q P P U O K M Y X P I Q M N J I L Q _ d V T Q R M Y X S W Q T U W N R [ S U J Q J M F U R J S P K L S c O S U R T K R K P N M Q I M I T P S M K H R S F T M J V M L D M K W Q L S H Y N Q S J F N I K R Z M U K F K N L R N K R R R K N O W ~#3)C-~)D#  ~ \ O H N X N U X E K N U N V R W Q M C I Q L U J P U P N U Q U L M O D Q R F O F R L N F L U Q Q R N V ^ ~! !H!  t J W N X R O J K L L O U O H R N L N O S R O W P S H R z! !  ~ ~ N Q S J K N D O M I I O E K U O N U N O O P J K Q N O N V T S W Q c Q Y U O U L I P T Q L O W O H Q V U L K P J T T N L W O K Q! $|-~3L-~$~!  Y K S U W K L M N R G R L S J I T R M T P N N P Y P M U P N V T S M V J W H N P O N P L I P I V R N V ~!~$~&~$~!~ ~ U M H V T O O R O O U H R L U T P Q M F N R F P Y ~!c$ %~$ !h j W L Q V I M L S N P I O E G M Y J U R S E I G I K K K U F U ~!)!H!  ~ I Q M J L E H Q U N O R R M O H N M N K P I T S S U O Q ~#])b-~)~#& ~ M N P P U G I N P N W U W N U J N O K P S L T N L L O P H M P U P N Q U W L R G J G Q Y W N S O M R W! $~/ 4~.[$~!  ` M Q H T Q J O S F L W Q K V L E L N M T H N R W ~$ +_1 , $  ~ S U T H T [ P N R W N Q O H L P P J Q R O T W J P P T N V ~" %~(T%~"  ~ ] K M L ] K J R R R I M N S J U S P V S I Q K T N H V m!J#t$~#?!. m R T T R K S M M N Q T O M V W V Q H Q V E O R Q K J Q K O C R K N K V P N H P L S R N G U G N N M T e!,&~5~? 5~' !8 Z J M M K Q Y O K V N K S Q X M T K N Q L O P N W! %y1 9 1 %~!  f R E N K I N N M K R T H L L E O P K Y P P O Q N X S P `! %~1i9_1~%~!  f T W K P M R Y J P Q E Q R S Q O T H L P H O R R P L S t ~!  ~ w P W P R F J N Q X M I U P X W P U P M K E V J L I I O W R M T ] E P I M O P K S N O O K Y D T M Z H N \! % .~5~.f$~!  T N O W M M K S R O L K O R R N M S F N Q X O M Z ~$ +C1 +~$  ~ X J I O Q W O S N P L G L L V O D G S S R A J Y T N J V e!~(c9gE~9~(0!| n I X L P E W O R Q U R R O M N d M K M Q O P O E O I P V N Y W J N U K Q U R T K S K K M O V M T S G P P S M P Q R P I Q T Q T J O S U H I N [ N K Q Y H K F P M K Q L S ~!~$~' $~!~ } [ M J P H S V Q H K X a O N S S N K R F R S H E P m!^$ %u$ !R m Q R H M L O V G Q O M X I K C N S Q J Y R V N O R X H N ^! %~2 : 1~%~!# V M R W L N M W N Q S V L Z K S O M F H U L Q Y S J N T F M L P Q J O N K L Q P M Q L L O S V U S F N Q I M O S P P P Q V K X S N C J Q M O N R L O L H O Q R P M K O K L e ~! !G!  ~ Y G Q P G H O H P L Y S T O J W U M R I R S O U H G Z ~ ~!  ~ y N R K N K H N V F D U P I J M K T M P H K J R H S S C Q N N ~" %~( & "  w Z I T X R L S J L P T Q O R P O Q T L N O N W L O O Q L C O Q N U Z V P R J D X D U N K G W H I P M M U O Q N O R L S R U I J Q P G R Q N O K N Q R Z J P D O N O K V J L S O b d a X R O L V O S K M W K P I D M Q I R M N P Q I H L O R H S U b R V S K F I S I O P M O O N Q S M O Q Q M I L U U N S P W X R Q \ ~! !Z!  ~ V K O T F U O J I Q J N L L J Z K O R Q J M J O E P R Z R O I Q F L N F T I L O T T R M K I Y H M P V P N I G J R L Q S O K U K P R U O E Q O M G J R N O N L R N R K K K L S S S P L M P S N U R V T K R I W P M M T O O N M E R N K K L T L Q S L U K R M H M L S X N J J N Y G Q Q P V O J X Q T T R J S F P Y S O P j a _ O O P K M W N O J S S G K K R G O P O O G I Q L Q O N Q O M J P I P O M C H P P N X N T S N L S P N O K O M P S K R T S K W \ R L W N Y U Q N S W W N S T Q W V L P I O J J Q [ E K E R L S M R R S M M L V I A J J U T M T Q O H P R Q S V Q O Q P R K R M L N Q O H W Y W S C R O G S Q V T N M K K Q X Q M J Q S Q M U P M K L J Q R S J N R J P U H B M I N Q L Q O R O R I P L U N M L X L R Z N L I ] U H Q Q M J Q R W N L K H O T J X P N N V O L G N N J S R O P M N O J L M P R J N U R N S M C J I J X S O W Q O P G N H S T R M T O E L V X N M S K L T M T O R Q H N O V J Q N Q T J O Q L I K L U V L N R L P U F M O L H N G P X I O Q I K Q T F Q P S R L Q K I N P U X L Q P L Y Q P U K O Q P X U K N Q Q L P K W O L V N G D L O O L U N M J V I R N M M T B S S P H G M P L R T R R V N G I L I [ N L L T F T N O J N K T K R T R G T N R U M P P M Y O V Q P J R O H T S J Q R L T Q O Q K L I M R R L V N F F O F T G G P I S U E U O X L P K [ T K Q J E Q U O M L L D O J E G F R J R T M I N K L V N L M S J K M G Q Y P T V O T V P U O N O S R N Q E T R N Q O W K P L K L M L O L E P R K J P U S N R T K R J V [ Q Q H F U V B O O I L K M J J L L S F G R R \ O P N O @ N G Q L J N A M M O Q O G O R N D T U O J F Q L R R P P T U Q T M I K Q M O Q M V N S T M T L L K K R O M F O P R X F N X I E M S L B R N H E M W W U R S H U N O M [ F J K R U E H Q I T I J Q K K I R L L T Y ] T N T L P F W K N S K K S O S T L R W O R J N M I J N C \ J L O M R N Q N Q S Y P R S G M O U R I K L M T L J R Q I Q O M Q P W N M Z D N V T Q I T H U B G O P K S L N O T L R T U J O P Q U P I R U V T S Z I E Y Q L R L P Q O M P J M J K T P U L R N I Q T J S S P S P M H S N R Q N L O M Q O K N L O L R Q F P J P R J S N S F Q O P I J X T M J K M T U N N M V V O O H Y T X L T D M Q N P U R V M K M B N Y H H S N T V N P E V O W T S M M U V U Q L J M P B E K J L Q F K O V O G Q I U N X N J H M Q U P K R H R K V T Q J R Q L L U M Q V H X T L J I T B T P L L M N S K T T N R L O Q Y O N O N J X L L K R ^ ^ T Q O J S O Y N J F F R Q I G P M P O K F P O P T T M R D R O T T J N U L O L R P K H D S M K L J R R D O P M P W Q U T G X P N S Z K L Q F I O S R S U M M M M U S E Q J I V V U R X I S L L G W X T L P J N W W R S N Q N R L T N P N W T K J R P N P X O V M N Q O M J M M O T R U P Q R S T L Q P U S L Q S O V P I Q S K S A Y H M M H Q J H C S U N P W Q U T S R U P P L E J M T M E S U Q Q Q O V K K H M L L P U H P L L M Q G W O L G U S T P X W Z Q T M P N O P O O P M L M S S U \ J S I L K O V W Q T Q I X L L O J L S J L F F Q Q M X J R K O R H V O O N Q I I Q N M Q W J C M F N J O Y O G J J H Q P T S N L M O L G [ V N M M Q M D P R H H O I T S F Q H K V N R M Y O _ R M O N W J T W U H V S U J P U P P M N O \ O M J Q P M F Y N K P K N E L B S O N O H O O S K L N P O P S P P N G R M N H X T M Q T Y P T J N N M I R J J N V U N I H O S S N K Q U O Q M N V L V M O S R L N O O O S J S T I O K G O R M Q O E N T V I G Q N P L S R M O O R Q Q R P M T M I K O M M P Q N M P T H L I K S Y O J J S T T S L K O S L J U G W I S M U M O Q M H L K P < U Y P K K J J V C J O H W M O M N K U J K R I X M N X G X K K S X N P O N P O K J C P L P Q O R P T N L S I U L L R X J M S \ D M L I Z Q P M V S M L Q O J M K V G R O N L U M U Q O L O P T I K J L F S V G V L Q V N S N P L P P T O H L V K R L Q V Z I K J K O O U Q N O P S X M T P M Q K ^ R M P L N M K J V O R M M M \ U T P N R T H J S P M J G J K O R Q S M W P Q Q J V U T P J R P Z K M L K I M O Y Y U J R T S L U N M Y T Q V N F V O P N Y O L H P H P R V P G B O R F W P Y I I V U H T S P K M M N O V H [ L R I S I \ Q U R L P U U G T I Y T O P N O R P S O V E O Q Q V M K O M T P J G Y K V N N P E J P J J H W O D H O O S N S O O O Q J U T P S K Q O L Q J K Q R M L Q P P K G M T P M N W O S K N P P X N O Q I N T M V V Q R Q Y T N J I F R L V P Q Q R S N O N U I H B W Q X W S O J M P M P N W L Q O Q P Q R I N O ^ J L R I V H I W N N K V M H P G R M X I P L G I Q L U Q T R Q Q T J U Q N T O D P O Q N R I I L G T S N O T K T S M S M I U J E L L P K S P P O T I K I Q T X O J R K Q M Q P N S T S I S T Y N Q ] R O Q L T P W N S X L W H M H O F H E O M O G H J Q L L P U S R J Q I Q Q E H R N R K O L V L N A G O W K V [ H Q L P M R H T N S K Y U S U L H H E N M D J Q J G M O N N T V P L L D H L P H Q R U O O N O L N S S N N P J I M M O S P V O U R K O K E U N W H M U R W V K J V L Q L Q P O R J X P M Q L J K P T X Q P G Q H X S J X G P S S M W L K I L F M M Q P O L S O N X O O J T K [ P M K Z R O Q W L Q L H T P K N O Z Q P M P R S D N O R J M Q P L H P R S R U J S H N O P P T M Q K S T T X J O K U M S S J V T L P O X Q V Q S L M T P N N K P N M P P Q H P H S N V O P R U S Q M I Y N = O V T O K P N P Q M L P J O S H T K X Q O X M L V M K O P Q S P Q Z J [ L O ^ V S T M K R T J P P Q L Q M I J S L F U M K Q K O V O G O O K L G L T N N N J J V O O K N S M Q K S G Q G Y J H G O Q R I O N R W T W W L T T P N M P Q M T H S C P M P K S N N U I S J Q B I G R N K R U K P J O J Q U K V J K P L H Q P S N Y O V N P K K T S Q L L G E \ O K T M Q T O O K M P O Z T C L N L M N S M G N Y Q M U R W b R V U S N S K P K F N T E P R Q T Y L W V G K Q M T R L X L Q R M L T P K Q I K U L O M L J O P R N R R R U K O F P C O O K K O P Q O L Q N M K S T N K N R L K W L I H U M M N K O \ Q R O N Y N [ K K K S N G S S Q P M L M [ S Q L U O K M X I K S N I R O P N S J E K R E N O M P I R Q S P L V Q U E I K L H M T P O N Q Q P M M [ T K K O N N U J E G H J N V J G S N V R O O L V R N O S N V R K M S M P P S P K Q O R P O M Q Y P W K Y G T L N K S A J(a%Q L N O T U V T B Q G U T L S O J L L Q O P T S U H Q O T F V M Q O H V V Q V T Q Q S O P G K T N V Q O D S I P R N M P Q U M L V J Q O H E H O S L R K U G W O R U O T J R N U R I Q T J Q Q K L L N T N K R [ Q J V J L S M M P G K O H K R T B N S S R I L M Q D S W J Q D O J D R P N K Q P N O X J U L M L O P [ V K O E$ #3 L G U I P P S V N M R [ N L Q M M I M R N W O O M W T Q L L D Q K T N J P P K S G T O P O P M N R P K G T N I F P F V K R E I R O N P V N Q M H E X Q M T D N W O Q F R P L Q N H S(~%K R U ] M M M M P N T T T K I V G K N V L I R Q S V P O L N N U K W L S J Q M T K I P J N N T Q S S J O U O S K J O I K L P I L U T L X W R Q I N [ L @ X G S X S R K K I X I Q R S I T S R S I G \ N M S [ O M F P V J K O U R V G S J I ] V L \ E M R D T H N X O O M Q I L S G J M K S T Q T T N C P I U R S K P U L X H T$c#w Y T R S V J N V P N M J U O H O F R S Z L Q Q M V R L H J Q E T D L R I M Q L O Y Q K B V T L J J T T S P D L G N M N I U W S H L O M O P P I R I O S O W S W P F U L N [ R P K Q N L X R L W K R N N N O S Q L T U S P I Q B T N N P T L Y C O L J J N M Z W T G J N Q O Q M K M S W N L J Q O E N X N T N L Q W P G Q M U I N F S Q H P K H R E O P Q M P R T J X B P R J P S Q O R J I O J K R O L R O J V I S I Q L R N P Q N L O S N U V S U S O O Y Q L I Q H R K O H P Q I M M G P L J T N R M K M H I S M U P O Q M [ N L R T W T O M K I S M S L P H I R I [ J U R S R K N I N U M Q U R K R M S H Q K L P Z J O W W J U I U S G V M S I M F P V Q R R N P X T T E J Q O L T L V T P T O I I J P W O U O J O N O J P M B I S L P O S O M L H J Q S S O _ T L I S N L P X R Y U K U S P L K P R Q S T O W L N T H F Y J S K J L P I K S T P S O T R J Z S N Q S L I G P H Q E O R N S N K P N J S H R P K T M H K V K G N O P N M T P O Y Q P E M Q X V W I N N L J P N J K Q S R O Q O S L U J Q T V S N R P M P S U S L O G T N K J O P N N L I K P Q N K W U K J X S Q I R X J S R ] Q N Q R I T P T O D K K H K J N P O K P U J O I L Q O F P J T P U S B Q M R D R N H Q M P H R E R R V I Q T R L I P P R Q N E N W G K O I F Q N H F N U T N X N K V Q M I S O P R M M K T L R X N W R O M Z S J O P T T R H O L M I Q M \ Q J P R O J J O T R O \ H U M O N B Q T M I X R L N L P T Q Q J L Y M V Y U S W L U O C L T J P U N M N L I P F J L I Q N N R K S R N S Y S Q O S I P Q J T ] T J O P O X S Z S Q Q L L Y S Y Q K J D W O Q I P M J V H D P M L P I M S R N O R L H O R X L O P R U V J P I K B U F L K I K Q R T G L U T S N M K J M R I I L K K O H T R W W O P V X N B V P K N T N T W J G D O V O S X W R U O F N U T R O L K K O L G H K X O M O I E M X L K S S M L U Q I M O P Q S M P O O P Q Q K R L K P O P U @ T H I R O C H L X [ J H U O M P O U M Q W R T K I W K L Q P R Q Q X V R E M G M N M Q Q Q T M K M G T M M U N R P S O Y M O O O O L M O O P Q N Y O O N V L S G O L L N M Q E L J K O A O E \ O P V U R I N N Y N S K N N N N I J W O H R K K Q M R U R U C M E L H R S N J D L L N K Y R S O P O N W L N Z H V H M O I _ N S K Z L X Q M W L S N O J K O L O G R N L \ L R L N U N Q U V I O K Q K M E P J W O S M Q N O O S O R J H V D S H K D R K ^ L T P M M R W P V S U K O K K X Y G T H J A N K J H G T S Y S A P G S J R M S \ Q M M Q K T L J H W H R J L P Q Q H U P K M L V K N Q P U N M M K Q O Q F E X O O F T C Q M W I G E P U P Q B H O L O L V N O L U E K O J U P H I O P Q Y U O J U G T J ] O O M T P L P S J N P G R O P X G J S K K Q W T N O O O P K P R M R N U P L E N W J F V Q P I O P \ R S O K N L I I S T M K Q M L X S U I R O K N E M S I N L K M J K P J L N M H L L S M G P N R V H I O M Q @ I L O N Q E U N W U J L M V M S T S O O I L I S O L M T S N O P H I N J I P K D O J G Q V N H L Y K R Q Y O P O P J P L W Z P U Y L N L T R Q O G K N Y S U J K J O N X V U J A H I X R N N S K Z P X K R G O R C P I V K M G K I L N M J T O G M U M P R K W I T O O V E S M R G P R P X W T P H P H Q P N S O R P I H P Q R M U M O P X C K L N L F R P X K T D R M I R M N N I P I M H N Q K Q V U U Z Q R J M Q L M T Q P N P P A L N O M P K Q N P N K M T R O O N I R S Z U P P R P J O W W P F Q R K K K M M K T I Z W N P O N M N Y O P U R O N P J [ L I P P O N M K Q G S P L K S Q N H T P W R L Q I P I Y R G N J T H Q P H J R Q I Q Z V L K H [ L G X T J F R S R S L P K M N O O T E Q O M Q O L M L W U G L L O O T K K L I R P Q P N T J N T K Q R O X U O O P M Q H Z R S V J P M J F L M T Q T P Q K R K P R W O O M P Q K W Q I K L D R U M G O P L M J O J U S I O K Q L Q R C P N P X R P K Q T E N K X B O M M Q K K O O N O G R K K L P P I P L L T L W M U O W Q G N H M T T Q Q N T J K O L R W S N U S N M M U S S O W S R O H Y C O O T P U I G Q J K R M Q N L O M N D L K L Q O P R L R K Q J Y K H H L E N R G W U R U R T \ S U N K S O I M P M O F S P L U P M R R J L S N O R P G U R M T J H J [ M Q J P L R S P R L O S S < P I K L N [ R R L Q Y U P Q K L J H U K I H O @ P J H K O N R M O M K L K W H I K N R G I Q N Q P P H H H X Q M R Q R P R J I J M K M P P U I T K E S M T U S S O F Q K I P Y G S ] N O P J L Q O N P Q P G T D O K E L N Q M M H K U J P S G W O F ] K R R P H R U O L R N P N R J M J P Q R T S Z J O X L Q P Q E O K O H G I T O ? P K J I J K F J I R Z O K N O K [ S M N Q N T N K H P O L S K K U R K S F H J S O W S T J P O N T S R P P K L M M W O J G I N Y R M N I V P U M N O Q T J P Q L V I O E Q M G O P O U S W O N U N H A L X G J C R R X X W M H S J O J K K I T M K L E G I N M S R H P Q L Q S I J E R P X J H O B U I N M ? I N O R L K T R P Q I J H W K N Q I Q K T M L O P K R V M Z O J L J P L O P X S I M M O J R M E Q K U L I I N U L O N R O P M O P L O P J U T O L H S Q Q U J K U O L M M K N O T P N G M Q T U S K D F N R L P V I S O M N P N O J O I Q O K K O N N K M H M G N G U M J P O H V S M Q N K W N L R U R S O I R P K N Q I N _ J I M I O Q Z O G Q C S L H R K N A Q M J J N T N H M S N N M S P J K K N P Q L Z K O M K H U H N O F F U U B T F K P R N R J L L P R N L P M F G M S Q O U V U P S H A C W Q J S M F M Q L S R M P Q F O V U G M K P S I O N J K L L K W ] g Y S U Z E Q K E J I V K J J N U G O N Q C N P V T M Y M M P M J Q U H M O P T M Y F U I O Q P Q L H R I K V G U R L K V V M S X O V K K M N P X Q G P Q I Q L \ K P M P W M T M J Q L N R O Q J M T I K N R N P X P P J O O J I L E T S Q W T R U Z R D S Y Q M J Q L G J V O N M G S E K L H V H I O O Q M R H K J K R X ~! !}!  ~ Q N X S R O V H P N Z I P P Y O R S Q K J S T U I X M J Q X J ] [ U K L J N D I V Q U M P N V L D S L P S P X M O Q R G D K K Z Q I Q U K P S J N I W S Q Q S P Q N O W M O N X O N T D J O T N K X V M Y J Y R S T M P L O R N O M E F C Q P R W M N R O T R \ O T W K R P T S U O L M M T O M P J O X R M U N P H ~" & ( %~"  ~ P O J J L S L M V T K M Y Q Q O Q U I K J P I M V N U Y ~! !~!  ~ Z V M I Q R P Q O T E L N J K X T O P J S R K H M H M R S P M U M O O O I S J U J Q N N M X N O N L N O J V K S P O L U G P F P I N P M B N X Q O I O [ X W K N P E L I J R Y S L U O N R W P T F U N O M T \ H O D K R O Q K N W N K R R U J Y! & 1 9~1~%~!  T O U J K V R X N V N U K R Q O N O S K X X K Q P V Q x" %~(~%~"  ~ U K P N O J I R M G P S Q M R F I H S R T H Q H Q V L Q N R K R U U L O V W Q P H @ P W Q R V S O P Z M R S K M R W Y Y Q S _ Z X [ U I O R W S P N K I P O Q Q X J Q J R P T M W N N N K R M M J X R S X P J N F O K S Q R E F M R K E M H V!v( 9WE~9 ( !` ] T I S G T R R L I T X P P P T P S H K I N K H Q Q \! & 1~9~1~%~!  _ R G O H S W K L O N N R E S P O N U W F L O T I L S U Y V W Y O K Q P K O O T H U J M M T W S O N O P Q T O R O T T M O S ~ ~!.!  x S J K O P M R S S Q Q J R Z G O J O R Q R C M M N N T J U T S K R O N V Q P J P L J K X Q K R M M I N d!.%~1e8~1q%~!  \ M O M J R Q S F J J I N Q P J I A J N C M N F H G _!~(~:=E[:~(k!~ b W L R P R N N M J S S R O L I R O O Y T E L N O P z ~!  ~ ~ X R E P U V O I Y L N F O R U R P O Q H R X J K E L T T N T ~!~$~&~$~!~ w M S K N W O [ L L V N R S M O U M R R K Q R G Q Q P Q W T V U R M M O W M I J V X L G U S U M S N S W ~" %~(<& "  ~ K L V Z S T N R I M M P X N E W L G D O X P O J U M [! & 2 : 2Y%x!  \ H M Q T T S Q Q T R M L J T J Q I N M T M K P P t!u#~%K#~!M k V J O K S X W N H O I F P L T Q I P J Q S Q P O I M Z Q R! ${."4~.~$^!  Y E I J Q T E K P S U I P S S T N N P W D U M J P Q M K U S V P J P G O K T S O P K D L P Q O L L N K W |! !~!' ~ Z K O F Q U M I Q R G G K W L L S P T U R E J Q X P N O ~" & (P%~"  ~ S H K Q S M C R R H N I P D P F Q Q H U U X L X T ~#~+E0~+ #~!  P R S K U L P W O O N U P J H F J U K P T P Q I P N L Q a!6&~4~=~4G&~!3 X T M R M R K M R U I N Q K P N U I L O Q T P Q T L R W M P K U X N H L O O S P Q E F W R R U R K O N L R _ [ W U L S O M J L R Q M D N L V V V P M S J J S J S N D T S J ^ ~!$!~!  ~ O K W L S Y W U O D V L S G Q X H H J Q O Y D H Q ]! %`0C7~0~%r!  \ N M Q N N Q G T X I U U O K U O Y Z R J L R I H M N F `! $~.~5 . % !  ^ N G S F I J T M E I L S R P S O P S R O O J N N X L W T O L R R M P O R S M R U K T S L X W O W S U L J W O T X J Q P M P U U L L X L O T R M T K J L C X Z T O Q Y N M P J a Y V Z F L N P Q S K P F P S L I M R Q H U H P V K T L O c! $ *~0 +G#~!  W P C W I L T P L T G H I W K S N Q S Q Q N N M K U L H \ ~!~$~&~$~!~ ~ T S J U H O J R N I P K S L T T O P M M J S I R R R J I J F R E R K S K O U N M S L R R X M T N X L Q N M Q I O P O O U N Q N O H P M H I V M P M U S T L U S O L I K T O Q N _ O S U F K Q M U D P R T I N S N O K U Q P @ Q M L S N Y \ ~!_#~%u#~!h v L Q V M Q H G N S L S T L O S T Q F R Q T J R R R L Q M \ S {! !:!  x X N D T Z H O R R R P X M Q R M O X V D K O L J M P L J N J M H F O O S Y J R D E H K U J L G M D Q N T T G Q R V U K M K N N P I P Q J X S O R O O H W S R P M P N T K O R P L P F J I E O O P N Q K G S N L O J G M N J N P V U K P L K R U u! ! !  ~ T T Q K P W L Q L T H L S Q L U J Y U P U P Q L S J J P Q S O M Z f S O P R P Q P I O V R D R P T F M O K Q L S T K N Q S Q Y P F O P M J O B M M Q O U P K I L Q G J U N R O Q N S N K Q N E I M Q T W Y W P K O P J R O P N N P Q M U Y M O L J F L O R R I M M O K K \ L M R O Q O U O D O U N R P P O N S O R G N Y \ \ M R N V [ N I I S M V L O S L R W O O H R R P N Q Q U K V T H K D P G K D Y U Y S I S S P N O O U N M L N V K N J N I R O P K L U T P Q W Q R R U Q N N O S O P Q J L O N L P R R X K H H D J U R S H M R M G R S O K M K I P Q N O Q T K X R F Q K K P J Q P O P N L I S X Q U T W P D P Y N U R O K S Q Q L I A N S T N O T R U R N M P P U P O O S X C Q R P M I I I U O O [ Q R O T N Q U S C T N T I O N Q T M B O M S S S T V S M O Q [ K I R G V P I I M I Q S G H R T K J Q K N G F R D H G Q M N O P N M D O L J N F N O I I T O M L O E O O O H L R L U R Q L Q S T V J S M R K Q M W O Q L R O I R P L S J O I H Q J K K P X K P I M Q L O N O L G M N P R O G P N R J P S R P S W L S Q I K V J L M T P J W S J M L F W R P G L T N B T P M N N S M P J I P W O T Q S Y K V Q I N L P Q L T J M B P S S J H S K N K D T I \ N K L H I S P K H I S K M J K Q O L I M T I T I V G L M G R Q I M a L N M P M J O M J M ] R Q M S S L X R Q S O T Q O R U Q F Q P S N J O M R L N K M L I K P U M O P I H K O H M L P M L ^ O H Q P O H I S X O M M I S P F T Y M V P O S R H L M P P L K N O K R Y T P K S M Y W W Q S J T S M O I F K N E L O N T D F Q R Y F R X T O P R T T M M E O P K G P R T W O I I K Q O O R K R U P Q W Q H W L R Z W I P M N Q S I G O W S U R X O [ N N R P P O R Q N T J Q S O Z O N [ R R M T N Z M M Q [ X P L P V S U X I L O P O Q S Q E O S T N G U R N I R P R T M F K Q I S M U S U W M Y P O L T N S M T V Q [ F U H U O Q I Z Y F M H N J Y R Q M V P J N L Q M Y P P R T J P O P N G S R G O K P I R J U K O O W P P R N I J L S U M J O I M S R \ U O M H S O R N O N Q G U R R S O M L O S X S O T H S T P G L K P U R S T Q S S N Q I R O U P Q R H J P U N T J O K H O M T M Q R N M N J _ T J M N P U Z H M K S Q I S O Q J P Y M S N U L K N I S R Q P P N H Q G Q U M N T P P T Q R Q G X S E O Q L O J M I Q O J I S Q P K K O M V M I W V S Q U J M K J R O U O N M J P M N L I S O V O O L J G Q Q J N O M F W J T O F R W Y V V \ _ N J U J F R I R Q Q C O R U Q L J V M U G N U J R F O U H M T R M J M H X M R N Q R N M K L O K V L V M T M W V N X P H V I G F J M M V Y K Q R R P Q H T C O J O R U M N V Y R S N K L X R M L M V P O O J O M P X L Q P \ P T O N Q H I N G K N O K T R R T W V U K \ T M R Q O V W M Q L R V T N R V P N U N K H S J X O P L N K I L H N N V X Q W J M O P Q G P J K F X K N O F W O R I O M ] W \ T S M Q Q L I S L Y M P S R K P V U X \ M N M U Q M U V N L O Q G K L U O K K L U M P O N W S O P M M H O H E L P W P K L O Y M A T H Q U F Q P W W M M P M V H N P M L T L T Q G N R M R P O N K X L M E K O Q M Q L N I M Q W O V H N L G N L U U Q R V R V O L N M P N M S M L L I Q F U I L P M P K P P H D N R L I L P P O T T P K P H F M P Q P K K T T L J Q L G W P H V O S I W N M P N O S T H U N N U M I V R S G R V C R M Q Q G C J J E R J M H P T O G N Q H O I L O U T H K Q P U K O V P R T Q T U G M S W T O O P R Q M O L I W O C P K J N O K G Q I P J O M J O N K U P W Q O U P Q R M J P D S O R R Q P V I R H O L I P H G P S K K P M J Q S M D M Q N S M M N O Q N A L O W L L Y H N C G T P G N L J M Q L N O T J F T P L L K K S N O P P [ K S R M P L P O R J J O Z N N H Q S N G L L T O I O A P V J L E O G L R L O W O M U W I M Q W I S G M J G Q S T G U Y Q W L D T N N R H P L B O P O J P S \ M M L Q K P Q V K R Q S Q O Q V O Q M Q H R S Y V L P N I P O I H \ P V G T N G J Q O T R R J L T R ` N N O T L P V T K Q L Q Q O K T T I V K M F T L J Q M A P S Y N O O I I Q N B R W Q M J W O N N L V Q P D J P Q O K S N J J O G Q J Q A P R V M Y I N S S L P S R O N L O Q X R O O R N Q R P D V Z ] R Q U T U P W T Q Q R G P E H M H T G P P K T Q K O W R S V L O L P J V P F O P I N I O E I R H R L P N J L R Q R R K V K N N R M \ V P Z L O C Y P F J G N P E Q I P S Q N N J L O O O J P I H Q P K M G R Y M I R R O I W T W T I L N Q L I G R N P Q S O J K J R M O Q I J Q Q G T X M V J J R T S V W H W Z N O L Z R L U K V K N P M P Q C W I ` Q L E R P P N F N M W Q Q C M M O S I Q I W M E T L Q F P P M V T M V G K N M J S K K F L P U S T U K V T Q I R L R O ^ V O H K = O N P N U P N G S T V U L T E U Y R M O J R K T K P S K J H R K P L L H Q D Q N J M T U H M O R H Q V H P L B O L P P S U S G D Q S Q P W L H Q U Q N J V N W P H [ O L N L Q K N O R K U K N N K T G U Q L L J H F R K I N Q L T Y Q V L P N M M O Q W N O K N X Q R H T U W Q J W P H N N F O S L R M F L M V S Q Q O Z O L G T \ M M K N O K R Q O O M L P Q O O J I K U L P J [ P K R R M N K V V M I M V P S S J E O M K M I J K Z H K M N R W L N O Q M T P P O F O M Q U L X L R Y W P S T P P D Q X L I J T T O G S N E K N N R M M N M H O W \ N J K O G T O R P X S O N T P O M Q N S W T Z O K P L J P S T M K T G O W G X Q X H U R F S K H K P S J R O \ C O T R R M O U M O S _ H L T F T S L T N K G O I N T Q N R V P B Q Q M I G R D N T W J S K S S J L M L R O T Y T Z M P J G P G K O M O U U M K Q W P V K V S P Q H Q R M S T P I Q T M \ I F X H J K D U H X M I E M R V L S Y U ` R K H L P M Q M J Y M Q M J R Q W J L P R V O M H Q H O I T D Q Q X L L K K N Q K J L T Z R M I K O C N K Y P M Q N O L F H J S T T U T Q S M U S O S N M P Q B N P O O P I T S K I S U I S I H U R N O O J V R F M W R V J S O S Q N Q U S L G Y R L U S K P O S T P Q P R L T L T T H O R S M O ] I M I S R N S O Z U P I T N K H W J T Q N M K V O S L M F R L H L P L E S W Q T M V I N V S R K O U T M R O Q D M