5885|12117|16760|19563|19784|17763|13784|7924|1219|-5765|-11859|-16657|-19401|-19876|
-17861|-13878|-8145|-1455|5589|11698|16496|19335|19872|17946|13969|8236|1537|-5380|
-11575|-16471|-19333|-19904|-18090|-14263|-8491|-1821|5172|11315|16284|19269|19916|18255|
14249|8702|1888|-5036|-11168|-16182|-19203|-19944|-18251|-14490|-8770|-2211|4789|11077|
15969|19098|19981|18353|14534|9025|2357|-4564|-10895|-15956|-19025|-19973|-18329|-14589|
-9089|-2521|4340|10738|15833|19011|19981|18481|14934|9405|2761|-4247|-10560|-15741|
-19057|-19995|-18731|-14937|-9557|-2835|3930|10374|15675|18935|19981|18648|15070|9822|
3251|-3629|-10228|-15458|-18913|-19941|-18826|-15205|-9844|-3308|3475|10097|15287|18745|
19921|18882|15469|10051|3548|-3350|-9704|-15137|-18752|-19995|-18921|-15429|-10150|-3810|
3087|9645|14951|18701|19930|19011|15526|10361|4012|-2972|-9450|-14928|-18643|-19952|
-18961|-15870|-10501|-4165|2770|9205|14749|18474|19981|18986|15827|10661|4379|-2501|
-9237|-14690|-18386|-19877|-19095|-16022|-11025|-4649|2279|8962|14511|18436|19978|19128|
16218|11182|4798|-2159|-8882|-14434|-18199|-19995|-19328|-16233|-11279|-4953|1952|8671|
14180|18228|19871|19345|16374|11476|5245|-1711|-8335|-14034|-18075|-19947|-19401|-16511|
-11641|-5385|1685|8254|13987|17943|19850|19387|16606|11732|5677|-1336|-7964|-13933|
-17905|-19854|-19443|-16672|-11942|-5766|985|7799|13504|17851|19865|19489|16770|12087|
6082|-791|-7657|-13417|-17814|-19936|-19574|-16981|-12317|-6155|872|7425|13346|17640|
19789|19644|17143|12369|6369|-502|-7253|-13282|-17631|-19900|-19596|-17131|-12599|-6695|
260|7038|12952|17372|19770|19699|17246|12792|6709|-74|-6890|-12848|-17330|-19703|
-19710|-17388|-12783|-6907|-100|6838|12808|17129|19699|19787|17563|13152|7175|260|
-6560|-12550|-17088|-19680|-19791|-17573|-13223|-7299|-552|6240|12481|17107|19572|19860|
17673|13419|7538|693|-6086|-12185|-16957|-19417|-19701|-17632|-13411|-7653|-963|5889|
12035|16800|19488|19892|17713|13819|8022|1145|-5689|-11891|-16665|-19456|-19883|-17976|
-13817|-8074|-1331|5483|11758|16571|19431|19834|18041|14034|8295|1532|-5367|-11604|
-16409|-19251|-19927|-18142|-14098|-8433|-1812|5096|11416|16376|19219|19874|18219|14191|
8636|1982|-4950|-11315|-16221|-19256|-19930|-18324|-14341|-8914|-2174|4745|11143|16060|
19212|19929|18400|14652|8972|2393|-4602|-10856|-15902|-19118|-19995|-18411|-14618|-9113|
-2521|4237|10702|15936|18986|19981|18627|14870|9426|2752|-4221|-10576|-15737|-18999|
-19949|-18599|-14949|-9514|-2974|4058|10423|15604|18919|19959|18745|15105|9653|3142|
-3755|-10248|-15405|-18935|-19970|-18728|-15299|-9893|-3383|3576|10018|15358|18696|19935|
18854|15423|10072|3542|-3280|-9993|-15256|-18685|-19960|-18938|-15604|-10162|-3770|3090|
9693|15129|18497|19981|18987|15494|10470|3872|-2874|-9487|-14804|-18615|-19990|-18944|
-15784|-10640|-4201|2735|9266|14832|18534|19981|19171|15851|10848|4346|-2492|-9265|
-14653|-18433|-19995|-19166|-16015|-10985|-4709|2299|8934|14494|18279|19953|19235|16101|
11082|4858|-2073|-8729|-14315|-18280|-19956|-19178|-16269|-11288|-4952|1951|8584|14300|
18165|19976|19364|16394|11493|5102|-1804|-8453|-14069|-18000|-19987|-19334|-16522|-11660|
-5385|1563|8243|14023|17942|19948|19458|16590|11810|5531|-1383|-8068|-13843|-17738|
-19901|-19352|-16687|-11927|-5716|1068|7911|13679|17729|19884|19531|16838|12204|5931|
-880|-7623|-13560|-17654|-19909|-19620|-16889|-12336|-6158|608|7483|13287|17651|19702|
19611|17012|12435|6341|-494|-7368|-13356|-17531|-19820|-19652|-17109|-12710|-6584|261|
7035|13068|17426|19682|19604|17287|12709|6766|-67|-7021|-12958|-17333|-19676|-19653|
-17293|-12843|-6945|-123|6762|12711|17294|19565|19773|17432|12943|7173|333|-6521|
-12643|-17154|-19531|-19816|-17750|-13266|-7376|-527|6306|12364|16969|19644|19710|17756|
13335|7429|770|-6101|-12320|-16867|-19649|-19880|-17666|-13534|-7761|-896|5995|12094|
16693|19473|19875|17874|13780|7856|1102|-5747|-11860|-16746|-19369|-19995|-17871|-13857|
-8031|-1293|5478|11763|16591|19434|19840|17949|13848|8397|1527|-5366|-11692|-16406|
-19380|-19830|-18046|-14108|-8387|-1809|5136|11401|16268|19296|19925|18269|14052|8575|
1890|-4986|-11242|-16202|-19239|-19977|-18237|-14374|-8910|-2164|4678|11027|16115|19187|
19969|18296|14525|8927|2374|-4520|-10822|-15908|-19173|-19995|-18486|-14658|-9045|-2511|
4230|10680|15783|19095|19981|18526|14921|9295|2705|-4045|-10563|-15782|-19123|-19995|
-18731|-14946|-9523|-2899|3955|10368|15564|19051|19890|18669|15087|9741|3136|-3733|
-10186|-15489|-18898|-19995|-18789|-15231|-9900|-3349|3642|10137|15323|18838|19981|18847|
15352|10075|3535|-3408|-9829|-15140|-18691|-19973|-18854|-15507|-10342|-3724|3171|9670|
15027|18735|19888|19043|15647|10552|3921|-2959|-9555|-14941|-18596|-19995|-18937|-15783|
-10614|-4131|2723|9318|14835|18485|19909|19058|15848|10859|4297|-2495|
