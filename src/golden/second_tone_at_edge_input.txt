7264|13921|14583|18768|23152|15361|12799|10420|840|-8467|-8906|-16788|-21880|-18395|
-15936|-17228|-6799|472|3237|11038|19924|16949|18992|20599|13613|5460|4648|-5576|
-14053|-14975|-17472|-23295|-16741|-12307|-10731|-2426|8467|9026|15334|21747|19553|15365|
17429|8493|-446|-3572|-9351|-19578|-17928|-18182|-20403|-15152|-5532|-4489|3780|13620|
15643|16357|23097|18124|12054|10429|4321|-7919|-9421|-14064|-21208|-20704|-15135|-17052|
-10182|-21|3885|7970|18911|18859|17642|19957|16661|5937|4192|-2300|-12813|-16550|
-15738|-22311|-19535|-12422|-9910|-5747|7080|10165|13094|20414|21857|15251|16396|11567|
1122|-4524|-6870|-17765|-19807|-17470|-19288|-17968|-6816|-3506|1126|11460|17221|15324|
21322|20745|13241|9350|6973|-5663|-10754|-12673|-19136|-22749|-15728|-15667|-12695|-2348|
5021|6167|16416|20534|17818|18188|18959|8028|3119|-426|-10015|-17772|-15435|-20165|
-21439|-14380|-8754|-7695|4038|11160|12560|17770|23271|16666|14933|13389|4066|-5241|
-6059|-14841|-20763|-18475|-17364|-19459|-9645|-2706|169|8180|17972|15939|19170|21705|
15700|8460|7880|-2331|-11083|-12925|-16360|-23471|-17792|-14345|-13460|-5692|5216|6178|
13204|20712|19583|16579|19537|11315|2733|-334|-6498|-17529|-16672|-18085|-21595|-17197|
-8329|-7859|537|10687|13455|15190|23068|19354|14296|13221|7513|-4759|-6653|-11989|
-20097|-20709|-16018|-19132|-12858|-3288|694|5001|16742|17678|17481|20841|18735|8594|
7341|979|-9878|-14256|-14401|-22178|-20425|-14329|-12685|-8826|3754|7378|10928|19118|
21650|16140|18335|14309|4291|-1221|-3944|-15571|-18418|-17251|-20049|-19904|-9407|-6686|
-2180|8499|14903|14023|21138|21498|15184|12009|10160|-2378|-7732|-10347|-17712|-22555|
-16687|-17572|-15275|-5426|1734|3308|14110|19153|17376|18946|20726|10632|6292|2800|
-6977|-15362|-13946|-19832|-22125|-16067|-11398|-10906|764|8087|10315|16228|22847|17439|
16716|15848|7153|-1983|-2984|-12476|-19354|-18201|-17938|-21171|-12232|-5853|-2937|5118|
15315|14447|18532|22346|17451|10899|11064|988|-8062|-10462|-14943|-22819|-18623|-16023|
-16001|-8895|1986|3203|10762|19092|18931|17066|21099|13860|5900|3003|-3477|-15035|
-15083|-17490|-22206|-18794|-10839|-10974|-2650|7594|10994|13556|22376|19778|15773|15699|
10439|-1508|-3651|-9409|-18326|-19922|-16593|-20732|-15280|-6238|-2463|1843|14205|15890|
16843|21352|20199|11227|10407|4096|-6732|-11579|-12679|-21468|-20903|-15997|-15144|-11887|
620|4125|8409|17261|20940|16530|19793|16686|7149|1872|-864|-13000|-16708|-16531|
-20452|-21504|-11789|-9723|-5359|5383|12265|12131|20220|21752|16481|14411|13064|886|
-4761|-7715|-15927|-21569|-16780|-18954|-17586|-8460|-1570|87|11336|17271|16643|19325|
22160|12840|9187|6105|-3907|-12636|-12029|-18815|-22459|-17380|-13605|-13711|-2443|5017|
7536|14369|21961|17538|18086|18215|9970|1203|225|-9799|-17310|-16989|-18108|-22500|
-14272|-8754|-6354|1972|12673|12318|17492|22419|18702|13091|13957|4073|-4973|-7616|
-12846|-21983|-18665|-17307|-18182|-11610|-1167|42|8068|17018|17893|17102|22383|16000|
8717|6175|-226|-12209|-13022|-16484|-22121|-20021|-12860|-13628|-5882|4425|8270|11511|
21370|19792|16939|17827|13252|1614|-428|-6538|-16231|-18823|-16577|-21628|-17428|-9197|
-5880|-1271|11391|13806|15589|21391|21266|13091|13112|7451|-3449|-8852|-10531|-20286|
-20681|-16997|-17193|-14696|-2612|891|5454|15134|19583|16394|20886|18706|9990|5208|
2337|-9972|-14395|-15242|-20182|-22257|-13809|-12595|-8578|2113|9295|9897|18920|21659|
17508|16216|15825|3932|-1404|-4775|-13547|-20349|-16601|-19858|-19521|-11142|-4608|-3246|
8372|14971|15270|19085|22935|14869|11851|9354|-517|-9708|-9731|-17528|-22141|-18206|
-15588|-16417|-5490|1703|4509|12014|20629|17309|18744|19931|12702|4333|3397|-6661|
-14911|-15551|-17819|-23260|-16230|-11352|-9520|-1198|9503|10092|16048|22087|19409|14876|
16428|7392|-1643|-4714|-10380|-20428|-18258|-17999|-19900|-14256|-4396|-3388|4908|14709|
16403|16673|23039|17670|11244|9286|3063|-9179|-10484|-14827|-21669|-20652|-14628|-16184|
-8977|1221|5155|8933|19684|19156|17524|19383|15795|4743|2855|-3525|-13701|-17220|
-16100|-22315|-18987|-11556|-8837|-4402|8340|11252|14016|20668|21789|14680|15616|10551|
-271|-5610|-7995|-18526|-20273|-17477|-18629|-17175|-5671|-2337|2371|12538|17915|15714|
21322|20140|12376|8340|5587|-6975|-11878|-13462|-19540|-22790|-15312|-14864|-11569|-1015|
6236|7218|17122|20941|17776|17728|18067|6945|1817|-1681|-11024|-18459|-15836|-20147|
-20994|-13579|-7614|-6325|5390|12319|13437|18215|23327|16349|14136|12349|2785|-6556|
-7115|-15761|-21313|-18566|-16723|-18719|-8476|-1515|1357|9351|18566|16474|19179|21340|
14926|7294|6721|-3577|-12274|-13739|-16885|-23430|-17498|-13597|-12480|-4538|6466|7391|
14166|21084|19501|16274|18748|10147|1511|-1499|-7576|-18310|-17252|-18165|-21077|-16536|
-7161|-6526|1827|11940|14421|15685|23014|18877|13491|12285|6077|-5929|
