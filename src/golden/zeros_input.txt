# take 2|5863|12049|16765|nan|19906|17947|13653|7980|1222|-5666|-11953|-16619|-19446|
-19856|-17949|-13800|-8020|-1298|5507|11802|16646|19335|19987|17942|14019|8309|1659|
-5306|-11606|-16491|-19415|-19873|-18124|-14174|-8427|-1819|5099|11382|16426|19375|19926|
18102|14292|8648|1997|-4894|-11261|-16152|-19182|-19939|-18304|-14446|-8786|-2245|4720|
11027|16004|19211|19963|18364|14611|8921|2378|-4514|-10851|-16030|-19073|-19962|-18360|
-14629|-9159|-2456|4332|10704|15821|18998|19983|18407|14830|9398|2847|-4153|-10473|
-15755|-19000|-20104|-18641|-15019|-9465|-2958|3867|10414|15617|18913|19998|18652|15074|
9628|3186|-3657|0|0|0|0|0|0|0|0|0|0|0|
0|0|0|0|10080|3645|-3352|-9892|-15079|-18671|-19939|-18936|-15405|-10359|
-3825|3171|9754|15010|18608|20007|18835|15666|10470|3969|-2895|-9451|-14911|-18542|
-19901|-19039|-15746|-10641|-4134|2701|9344|14800|18499|20082|19069|15962|10831|4471|
-2531|-9081|-14610|-18452|-19957|-19142|-16005|-10879|-4635|2222|8852|14488|18299|19961|
19226|16227|11143|4818|-2159|-8737|-14294|-18176|-20060|-19198|-16153|-11246|-5076|1895|
8620|14254|18122|19879|19359|16286|11545|5188|-1692|-8478|-14121|-18043|-19998|-19236|
-16561|-11699|-5381|1534|8258|13919|17983|19879|19373|16446|11850|5595|-1293|-8065|
-13779|-17905|-19875|-19391|-16807|-11944|-5838|1080|7928|13582|17807|19812|19556|16763|
12025|6001|-915|-7672|-13432|-17770|-19841|-19537|-16905|-12313|-6106|820|7441|13451|
17502|19873|19568|17045|12424|6323|-560|-7297|-13116|-17460|-19781|-19658|-17183|-12672|
-6449|321|7091|13008|17368|19804|19711|17192|12818|6682|-41|-6948|-12905|-17297|
-19669|-19644|-17398|-12827|-6860|-127|6727|12679|17214|19581|19741|17462|13150|7183|
377|-6528|-12579|-17138|-19606|-19880|-17505|-13317|-7349|-533|6285|12502|17006|19669|
19866|17617|13402|7584|719|-6115|-12278|0|0|0|0|0|0|0|
0|0|0|0|0|0|0|0|0|-5681|-11834|-16737|-19358|-19923|
-18028|-13786|-8033|-1362|5389|11752|16550|19373|19881|17913|13942|8363|1643|-5358|
-11631|-16430|-19283|-19875|-18171|-14111|-8437|-1675|5209|11453|16406|19268|20023|18165|
14287|8682|1908|-4983|-11356|-16207|-19239|-19969|-18245|-14528|-8815|-2159|4729|11131|
16198|19154|19909|18320|14553|9030|2317|-4489|-10973|-15927|-19096|-19948|-18311|-14702|
-9188|-2542|4397|10666|15867|19017|20020|18593|14828|9353|2782|-4318|-10525|-15693|
-18987|-20014|-18632|-14971|-9469|-2980|4025|10248|15572|18948|19995|18569|15057|9790|
3101|-3804|-10284|-15502|-18828|-19965|-18854|-15145|-9930|-3411|3642|10040|15268|18759|
19958|18749|15341|10123|3598|-3425|-9707|-15265|-18719|-19997|-18832|-15509|-10222|-3658|
3149|9627|15093|18606|19974|18953|15638|10407|4028|-2953|-9586|-14889|-18599|-19920|
-19044|-15712|-10579|-4334|2654|9266|14884|18393|20035|19132|15899|10809|4350|-2538|
-9136|-14641|-18382|-19985|-19170|-16026|-10918|-4673|2262|8944|14493|18327|19808|19169|
16101|11156|4662|-2149|-8757|-14356|-18191|-19887|-19305|-16199|-11300|-5021|2017|8564|
14192|18152|19883|19358|16376|11530|5195|-1761|-8355|-14135|-18116|-19924|-19350|-16402|
-11651|-5348|1520|8157|13889|17989|19918|19421|16614|11784|5539|-1293|-8101|-13882|
-17931|-19955|-19481|-16742|-11978|-5764|1068|7832|13557|17828|19797|19521|16647|12063|
5970|-1052|-7689|-13501|-17720|-19909|-19529|-16912|-12327|-6108|703|7480|13329|17663|
19799|19650|17055|12396|6332|-449|-7310|-13180|-17503|-19774|-19760|-17127|-12578|-6530|
254|7169|13040|17398|19689|19684|17176|12691|6847|-18|-6846|-12814|-17299|-19794|
-19630|-17270|-12877|-7036|-38|6794|12707|17238|19705|19729|17506|13066|7154|320|
-6608|-12636|-16942|-19606|-19690|-17475|-13115|-7272|-553|6330|12307|17009|19634|0|
0|0|0|0|0|0|0|0|0|0|0|0|0|0|
0|0|0|0|0|13800|7879|1188|-5666|-11903|-16669|-19458|-19898|-17991|
-13703|-8085|-1456|5565|11766|16587|19504|19890|17993|13920|8244|1513|-5341|-11420|
-16439|-19398|-19803|-18046|-14061|-8389|-1694|5195|11518|16403|19374|19904|18183|14211|
8671|1994|-4985|-11233|-16073|-19168|-20014|-18272|-14359|-8801|-2126|4829|11117|16042|
19225|19957|18356|14504|8901|2278|-4582|-10990|-16143|-19058|-20042|-18472|-14645|-9305|
-2475|4318|10794|15832|19082|19989|18508|14707|9259|2754|-4081|-10615|-15704|-18992|
-19962|-18526|-15038|-9509|-2969|3945|10359|15562|18877|19932|18805|15185|9705|3204|
-3820|-10397|-15586|-18862|-19915|-18734|-15277|-9896|-3420|3480|10045|15326|18754|19948|
18747|15364|10141|3550|-3230|-9976|-15202|-18798|-20008|-18864|-15448|-10169|-3796|3087|
9692|15102|18617|20048|19036|15526|10431|4023|-3070|-9512|-14963|-18667|-19914|-18989|
-15764|-10558|-4126|2800|9378|14837|18439|19959|19072|15699|10881|4341|-2615|
