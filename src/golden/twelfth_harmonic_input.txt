6391|10317|12252|18202|16541|21474|19057|19191|18707|13290|13797|6236|5039|-1024|
-5530|-7533|-14702|-13761|-19565|-18760|-19810|-20691|-16171|-17635|-10886|-10003|-4757|347|
2346|10042|10043|16331|17097|18843|21359|17822|20330|14804|14373|9981|4617|3270|
-4911|-5389|-12243|-14327|-16416|-20484|-17933|-21718|-17529|-17460|-14662|-9477|-8645|-567|
199|6956|10250|12743|18226|16612|21473|18679|19500|18224|13415|13486|5840|4955|
-1483|-5380|-8039|-14762|-13900|-19921|-18576|-20027|-20332|-16395|-17535|-10560|-10159|-4350|
300|2839|10260|10200|16881|17057|19086|21084|17908|20422|14506|14356|9487|4846|
2866|-5054|-5648|-12583|-14259|-16772|-20424|-18033|-21833|-17183|-17639|-14109|-9562|-8458|
-336|354|7531|10181|13158|18166|16825|21826|18491|19708|17764|13408|13213|5628|
5035|-2056|-5478|-8540|-14885|-14153|-20170|-18529|-20316|-19953|-16328|-17432|-10384|-10061|
-3700|429|3198|10365|10346|17230|16926|19445|20901|18013|20190|14190|14307|9061|
4782|2416|-5225|-5704|-13131|-13986|-17297|-20156|-18185|-21835|-16942|-17739|-13704|-9472|
-7920|-73|414|8175|10119|13755|18178|16948|21926|18311|19952|17289|13614|12913|
5299|4778|-2440|-5447|-9216|-14847|-14218|-20291|-18235|-20635|-19621|-16627|-17085|-10033|
-9890|-3144|119|3696|10481|10561|17519|16707|19868|20472|18187|20102|13970|14483|
8350|4743|1732|-5311|-5940|-13447|-13892|-17641|-19811|-18422|-21729|-16715|-17868|-13078|
-9706|-7317|186|692|8531|9982|14085|18060|17116|21838|18143|20060|16766|13727|
12595|5065|4783|-3106|-5290|-9601|-14836|-14530|-20410|-18046|-20914|-19300|-16546|-16731|
-9919|-9816|-2635|162|4218|10578|10959|17730|16548|20221|20207|18382|19933|13676|
14411|7793|5036|1288|-5572|-6061|-13824|-13731|-18063|-19674|-18671|-21591|-16481|-17956|
-12520|-9776|-6825|329|794|8897|9888|14656|17897|17435|21862|17910|20265|16373|
13841|11982|4947|4466|-3545|-5359|-10122|-14656|-14900|-20659|-17966|-21222|-18929|-16721|
-16161|-9756|-9785|-2019|198|4822|10376|11177|17852|16597|20570|19924|18563|19530|
13578|14296|7478|4996|724|-5610|-6508|-14157|-13766|-18445|-19460|-18873|-21318|-16313|
-17950|-12142|-9886|-6330|315|1113|9248|10033|15199|17733|17765|21764|17866|20451|
15884|13956|11602|4817|4265|-4003|-5219|-10749|-14530|-15281|-20562|-17891|-21448|-18502|
-16958|-15993|-9462|-9441|-1566|52|5492|10411|11397|18148|16608|20882|19643|18874|
19179|13464|14209|6967|4978|158|-5598|-6777|-14452|-13792|-18990|-19292|-19132|-21230|
-16129|-17975|-11629|-9840|-5726|369|1506|9630|9964|15674|17555|18125|21622|17730|
20543|15452|13958|11136|4731|3890|-4278|-5334|-11318|-14417|-15661|-20506|-17846|-21412|
-18065|-17178|-15530|-9517|-9298|-1185|184|5992|10338|11782|18309|16481|21191|19274|
19102|18890|13480|14009|6504|5069|-554|-5509|-7337|-14606|-13750|-19330|-18970|-19378|
-20812|-16176|-17864|-11136|-10020|-5216|453|1937|9906|9950|16205|17182|18528|21574|
17777|20511|15028|14238|10671|4699|3671|-4667|-5334|-11817|-14361|-16093|-20680|-17778|
-21703|-17685|-17344|-14986|-9569|-9022|-779|230|6564|10279|12280|18302|16562|21430|
18935|19310|18473|13372|13813|6086|5128|-989|-5576|-7655|-14679|-13911|-19725|-18873|
-19864|-20595|-16198|-17754|-10867|-9990|-4585|405|2462|10175|10015|16572|17001|18818|
21304|17858|20428|14774|14353|9888|4727|3196|-4911|-5392|-12234|-14287|-16400|-20423|
-17886|-21755|-17406|-17509|-14522|-9582|-8648|-501|209|7124|10211|12787|18261|16642|
21627|18753|19541|18070|13370|13337|5763|5076|-1621|-5517|-8247|-14715|-14026|-19949|
-18475|-20081|-20141|-16333|-17470|-10495|-10064|-4053|309|2805|10310|10150|17037|16920|
19182|21063|17879|20364|14364|14267|9241|4713|2820|-5138|-5524|-12776|-14095|-16872|
-20430|-18121|-21860|-17023|-17748|-13939|-9555|-8047|-237|354|7782|10187|13352|18142|
16864|21856|18435|19735|17536|13565|13200|5498|4886|-2058|-5364|-8684|-14717|-14226|
-20157|-18397|-20339|-19927|-16343|-17310|-10219|-9935|-3546|300|3329|10457|10345|17257|
16792|19670|20719|18036|20202|14086|14351|8827|4850|2145|-5325|-5785|-13174|-13831|
-17398|-20167|-18253|-21719|-16873|-17916|-13594|-9579|-7749|49|478|8230|9987|13874|
18110|16953|21851|18328|19923|17072|13532|12734|5254|4862|-2694|-5343|-9143|-14817|
-14466|-20542|-18146|-20760|-19543|-16516|-16964|-10091|-9998|-2942|233|3988|10443|10491|
17646|16571|19919|20505|18138|20178|13898|14439|8273|5030|1746|-5507|-5868|-13658|
-13905|-17773|-19942|-18500|-21599|-16545|-17957|-12968|-9706|-7305|211|726|8634|9987|
14232|18062|17189|21949|18018|20128|16779|13714|12341|5034|4710|-3068|-5265|-9782|
-14821|-14699|-20554|-18005|-21032|-19060|-16748|-16693|-9770|-9803|-2451|250|4395|10595|
11028|17938|16573|20457|20169|18477|19771|13709|14403|7677|4946|1264|-5720|-6200|
-13836|-13779|-18218|-19633|-18663|-21671|-16525|-17970|-12488|-9781|-6766|372|801|9116|
9990|14843|17836|17519|21868|17925|20258|16285|13777|11915|4903|4387|-3602|-5271|
-10378|-14680|-15053|-20548|-17888|-21117|-18778|-16818|-16322|-9703|-9679|-1918|209|5036|
10551|11283|17960|16489|20622|19944|18584|19543|13613|14275|7262|5034|544|-5660|
-6609|-14155|-13750|-18547|-19577|-18923|-21438|-16282|-17918|-12016|-9752|-6237|317|1223|
9366|9922|15341|17738|17814|21725|17802|20381|15773|13931|11369|4824|4156|-4062|
-5337|-10847|-14538|-15282|-20699|-17931|-21520|-18428|-17079|-15857|-9657|-9424|-1588|94|
5586|10491|11707|18129|16458|20960|19507|18843|19301|13402|14150|6787|5076|-24|
-5556|-6990|-14280|-13749|-19156|-19171|-19273|-21202|-16255|-17948|-11533|-9951|-5596|395|
1665|9723|9910|15755|17502|18216|21616|17913|20566|15317|14146|10895|4786|3819|
-4320|-5323|-11395|-14493|-15590|-20573|-17932|-21634|-17966|-17250|-15403|-9558|-9186|-1158|
192|6344|10356|12105|18256|16455|21231|19148|19107|18821|13477|13955|6346|5070|
-481|-5550|-7348|-14706|-13831|-19384|-19016|-19474|-20888|-16309|-17858|-11171|-9920|-5107|
287|2045|10000|10079|16160|17372|18580|21492|17742|20423|14941|14253|10372|4816|
3603|-4732|-5333|-11794|-14395|-16143|-20599|-17913|-21716|-17688|-17335|-14979|-9525|-8986|
-820|218|6801|10282|12501|18302|16527|21475|18928|19466|18347|13441|13764|6114|
5091|-1100|-5585|-7816|-14822|-13897|-19606|-18703|-19865|-20522|-16271|-17754|-10833|-10027|
-4485|321|2491|10129|10011|16605|17051|18969|21327|17874|20419|14612|14202|9778|
4857|3146|-4984|-5442|-12396|-14159|-16550|-20437|-18022|-21788|-17340|-17507|-14472|-9417|
-8527|-461|
