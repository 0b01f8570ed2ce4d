t,a,b|0,-0.00026,0.10051|125,0.59221,0.32234|250,0.69862,0.16967|375,0.27711,-0.32599|
500,-0.25613,-0.72334|625,-0.41954,-0.58185|750,-0.12518,0.09746|875,0.26514,0.83177|
1000,0.29548,0.99997|1125,-0.10357,0.67873|1250,-0.55385,0.03242|1375,-0.58207,-0.33648|
1500,-0.08580,-0.22244|1625,0.54407,0.09659|1750,0.77600,0.17706|1875,0.41765,-0.12386|
2000,-0.19833,-0.49069|2125,-0.53801,-0.46551|2250,-0.35866,0.08724|2375,0.08815,0.80689|
2500,0.31439,0.99997|2625,0.08598,0.76622|2750,-0.35377,0.03457|2875,-0.51991,-0.51152|
3000,-0.16629,-0.51296|3125,0.44294,-0.12371|3250,0.77283,0.18686|3375,0.51755,0.11193|
3500,-0.12225,-0.19651|3625,-0.60780,-0.29822|3750,-0.55651,0.07473|3875,-0.09098,0.70391|
4000,0.30883,0.99997|4125,0.27184,0.78335|4250,-0.12004,0.03587|4375,-0.40477,-0.62817|
4500,-0.23640,-0.74044|4625,0.29441,-0.31165|4750,0.69517,0.20025|4875,0.56492,0.35232|
5000,-0.03915,0.12739|5125,-0.61791,-0.09426|5250,-0.69994,0.05680|5375,-0.25739,0.53909|
5500,0.28201,0.90600|5625,0.43196,0.73264|5750,0.12886,0.04124|5875,-0.25987,-0.67297|
6000,-0.28735,-0.87523|6125,0.11349,-0.44921|6250,0.54969,0.21355|6375,0.55642,0.57624|
6500,0.04841,0.44683|6625,-0.56956,0.11836|6750,-0.77487,0.03164|6875,-0.39054,0.31856|
7000,0.22924,0.66623|7125,0.55877,0.61933|7250,0.36274,0.05766|7375,-0.09208,-0.64096|
7500,-0.31752,-0.91407|7625,-0.08274,-0.52516|7750,0.34867,0.22325|7875,0.49704,0.75611|
8000,0.13522,0.73104|8125,-0.46385,0.32045|8250,-0.76980,0.00083|8375,-0.48517,0.07058|
8500,0.16118,0.36933|8625,0.63208,0.45965|8750,0.55781,0.08494|8875,0.07829,-0.52947|
9000,-0.32495,-0.84767|9125,-0.27689,-0.53640|9250,0.11296,0.22622|9375,0.39323,0.87252|
9500,0.21563,0.94860|9625,-0.31052,0.49120|9750,-0.69101,-0.03176|9875,-0.53654,-0.18355|
10000,0.07958,0.04530|10125,0.64477,0.27009|10250,0.69980,0.12251|10375,0.23187,-0.34546|
10500,-0.30640,-0.68317|10625,-0.44693,-0.48553|10750,-0.13081,0.21482|10875,0.25652,0.91174|
11000,0.27661,0.99997|11125,-0.12150,0.61508|11250,-0.54208,-0.06032|11375,-0.52934,-0.41277|
11500,-0.01172,-0.27002|11625,0.59711,0.07042|11750,0.77083,0.16611|11875,0.36388,-0.11075|
12000,-0.26369,-0.43919|12125,-0.58008,-0.37470|12250,-0.36244,0.19132|12375,0.09858,0.86812|
12500,0.32106,0.99997|12625,0.08500,0.67993|12750,-0.34189,-0.08169|12875,-0.47504,-0.59680|
13000,-0.10666,-0.54459|13125,0.48513,-0.11361|13250,0.76235,0.21827|13375,0.45571,0.15028|
13500,-0.19925,-0.14129|13625,-0.65343,-0.22264|13750,-0.55597,0.15400|13875,-0.05900,0.74413|
14000,0.33843,0.99997|14125,0.28481,0.68549|14250,-0.10669,-0.08684|14375,-0.38258,-0.71496|
14500,-0.19521,-0.75358|14625,0.32405,-0.26822|14750,0.68311,0.26776|14875,0.50271,0.41632|
15000,-0.11738,0.18041|15125,-0.66680,-0.04412|15250,-0.69563,0.09905|15375,-0.21118,0.54732|
15500,0.33005,0.85991|15625,0.46079,0.63111|15750,0.13481,-0.07419|15875,-0.25379,-0.74851|
16000,-0.26661,-0.87330|16125,0.12850,-0.37587|16250,0.53465,0.30861|16375,0.50108,0.65416|
16500,-0.02426,0.48938|16625,-0.61489,0.13602|16750,-0.76323,0.03372|16875,-0.33345,0.29949|
17000,0.29610,0.61066|17125,0.59825,0.52627|17250,0.36230,-0.04153|17375,-0.10907,-0.69531|
17500,-0.32553,-0.89097|17625,-0.08678,-0.43220|17750,0.33406,0.33671|17875,0.45556,0.83911|
18000,0.07524,0.75719|18125,-0.50126,0.30207|18250,-0.75484,-0.03654|18375,-0.42225,0.02623|
18500,0.23893,0.31390|18625,0.67669,0.38386|18750,0.55481,0.01498|18875,0.04224,-0.55785|
19000,-0.35380,-0.80908|19125,-0.29214,-0.42952|19250,0.10201,0.34768|19375,0.37028,0.95289|
19500,0.17562,0.95713|19625,-0.33626,0.43984|19750,-0.67314,-0.10389|19875,-0.47049,-0.24780|
20000,0.15443,-0.00444|20125,0.69060,0.22504|20250,0.68761,0.08545|20375,0.18576,-0.34666|
20500,-0.35812,-0.63348|20625,-0.47513,-0.37804|20750,-0.13547,0.33069|20875,0.25181,0.98081|
21000,0.26001,0.99997|21125,-0.13254,0.53450|21250,-0.52412,-0.15896|21375,-0.47507,-0.49172|
21500,0.05718,-0.30749|21625,0.63471,0.06047|21750,0.75609,0.17243|21875,0.30055,-0.08823|
22000,-0.32998,-0.38016|22125,-0.61325,-0.28015|22250,-0.36255,0.28670|22375,0.11501,0.91566|
22500,0.33027,0.99997|22625,0.08568,0.58117|22750,-0.32646,-0.19666|22875,-0.43353,-0.67795|
23000,-0.05094,-0.56548|23125,0.51666,-0.08856|23250,0.74391,0.26082|23375,0.38858,0.19923|
23500,-0.27525,-0.08452|23625,-0.69598,-0.15329|23750,-0.54807,0.21774|23875,-0.02231,0.76593|
24000,0.37385,0.98026|24125,0.29897,0.57679|24250,-0.09897,-0.20566|24375,-0.35849,-0.79069|
24500,-0.15942,-0.75205|24625,0.34449,-0.20972|24750,0.66107,0.34529|24875,0.43799,0.48070|
25000,-0.19124,0.22804|25125,-0.70898,-0.00638|25250,-0.67779,0.12652|25375,-0.15403,0.54236|
25500,0.38598,0.80098|25625,0.48872,0.52650|25750,0.13881,-0.18329|25875,-0.25217,-0.80511|
26000,-0.25586,-0.85144|26125,0.13623,-0.28752|26250,0.51447,0.41369|26375,0.44651,0.72783|
26500,-0.09105,0.52271|26625,-0.65157,0.13944|26750,-0.74138,0.02081|26875,-0.26744,0.27088|
27000,0.36598,0.54980|27125,0.63135,0.43662|27250,0.35730,-0.12969|27375,-0.12853,-0.73459|
27500,-0.33812,-0.85208|27625,-0.09002,-0.32695|27750,0.31931,0.45522|27875,0.41374,0.91294|
28000,0.02716,0.77109|28125,-0.52822,0.26816|28250,-0.73138,-0.08909|28375,-0.35253,-0.02454|
28500,0.31050,0.25639|28625,0.71424,0.31845|28750,0.53895,-0.04449|28875,0.00048,-0.57198|
29000,-0.39201,-0.75133|29125,-0.30866,-0.31942|29250,0.09510,0.46557|29375,0.34616,0.99997|
29500,0.14231,0.94546|29625,-0.35242,0.37304|29750,-0.64801,-0.18835|29875,-0.40519,-0.31339|
30000,0.22878,-0.04909|30125,0.72586,0.19133|30250,0.66861,0.06671|30375,0.12519,-0.33616|
30500,-0.41412,-0.57000|30625,-0.50261,-0.27221|30750,-0.13952,0.43584|30875,0.25367,0.99997|
31000,0.25357,0.99997|31125,-0.13744,0.44249|31250,-0.50319,-0.26647|31375,-0.41759,-0.56308|
31500,0.12218,-0.33396|31625,0.66556,0.06425|31750,0.72751,0.18971|31875,0.23232,-0.05143|
32000,-0.40022,-0.31734|32125,-0.64619,-0.19255|32250,-0.35080,0.36804|32375,0.14272,0.94545|
32500,0.34742,0.99997|32625,0.09233,0.47179|32750,-0.30975,-0.31064|32875,-0.39411,-0.74636|
33000,-0.00095,-0.56988|33125,0.54016,-0.04667|33250,0.71620,0.31532|33375,0.31817,0.25193|
33500,-0.34857,-0.02674|33625,-0.72959,-0.09075|33750,-0.52957,0.26646|33875,0.02148,0.77109|
34000,0.41208,0.91939|34125,0.31693,0.46428|34250,-0.08810,-0.32062|34375,-0.33842,-0.84735|
34500,-0.12866,-0.73561|34625,0.35848,-0.13464|34750,0.63287,0.43111|34875,0.37137,0.54573|
35000,-0.26469,0.26890|35125,-0.74056,0.01987|35250,-0.65234,0.13916|35375,-0.09443,0.52644|
35500,0.44202,0.73310|35625,0.51277,0.41934|35750,0.13469,-0.28246|35875,-0.25524,-0.85044|
36000,-0.25358,-0.81240|36125,0.13943,-0.19123|36250,0.49057,0.51846|36375,0.38946,0.79517|
36500,-0.15140,0.54120|36625,-0.67821,0.12707|36750,-0.71074,-0.00518|36875,-0.19822,0.23028|
37000,0.43284,0.48621|37125,0.66103,0.34980|37250,0.34545,-0.20484|37375,-0.15735,-0.75334|
42500,0.36661,0.95864|42625,0.10370,0.35411|42750,-0.29278,-0.42589|42875,-0.35782,-0.80351|
43000,0.04168,-0.55909|43125,0.55329,0.00988|43250,0.67728,0.38161|43375,0.24165,0.31004|
43500,-0.41983,0.02090|43625,-0.75432,-0.03980|43750,-0.50411,0.30178|43875,0.07376,0.75869|
44000,0.45271,0.84280|44125,0.33308,0.34592|44250,-0.08376,-0.42643|44375,-0.32471,-0.88993|
44500,-0.10835,-0.69643|44625,0.36242,-0.04426|44750,0.59897,0.52108|44875,0.30208,0.60864|
45000,-0.33096,0.29701|45125,-0.76161,0.03337|45250,-0.61780,0.13846|45375,-0.02676,0.49259|
45500,0.49909,0.65826|45625,0.53541,0.31492|45750,0.12830,-0.37530|45875,-0.26670,-0.87288|
46000,-0.25204,-0.75076|46125,0.13532,-0.08153|46250,0.46326,0.62375|46375,0.33468,0.85614|
46500,-0.20609,0.54861|46625,-0.69446,0.10123|46750,-0.67059,-0.04313|46875,-0.12146,0.18237|
47000,0.49751,0.42050|47125,0.68248,0.27056|47250,0.32638,-0.26402|47375,-0.19255,-0.75325|
47500,-0.37842,-0.71866|47625,-0.10726,-0.09432|47750,0.28411,0.67977|47875,0.34121,0.99997|
48000,-0.05796,0.74626|48125,-0.55615,0.15655|48250,-0.65771,-0.21921|48375,-0.20482,-0.13749|
48500,0.45311,0.15331|48625,0.76324,0.22082|48750,0.48612,-0.11155|48875,-0.10048,-0.54780|
49000,-0.47194,-0.60434|49125,-0.34082,-0.08786|49250,0.08369,0.67612|49375,0.32268,0.99997|
49500,0.09993,0.87352|49625,-0.36421,0.19898|49750,-0.58038,-0.36766|49875,-0.26757,-0.43791|
50000,0.36084,-0.11182|50125,0.76853,0.16571|50250,0.59678,0.07139|50375,-0.00821,-0.27279|
50500,-0.52528,-0.41760|50625,-0.54195,-0.06617|50750,-0.12104,0.61061|50875,0.27406,0.99997|
51000,0.25765,0.91590|51125,-0.13237,0.22400|51250,-0.44881,-0.47577|51375,-0.30952,-0.68191|
51500,0.23075,-0.34471|51625,0.69749,0.11740|51750,0.64785,0.26414|51875,0.08318,0.04275|
52000,-0.52953,-0.18771|52125,-0.69082,-0.03635|52250,-0.31186,0.48790|52375,0.21065,0.95000|
52500,0.39251,0.88009|52625,0.11195,0.23279|52750,-0.28066,-0.52846|52875,-0.32639,-0.84588|
53000,0.07508,-0.53068|53125,0.55860,0.07972|53250,0.63320,0.45431|53375,0.16755,0.36438|
53500,-0.48254,0.06795|53625,-0.76945,-0.00125|53750,-0.46571,0.31956|53875,0.13250,0.73246|
54000,0.49498,0.76017|54125,0.34746,0.23197|54250,-0.08331,-0.52072|54375,-0.31818,-0.91457|
54500,-0.09384,-0.64272|54625,0.36206,0.05271|54750,0.56137,0.61518|54875,0.23436,0.66262|
55000,-0.38769,0.31831|55125,-0.77390,0.03069|55250,-0.57395,0.12040|55375,0.04484,0.44895|
55500,0.55339,0.58018|55625,0.54764,0.21951|55750,0.11381,-0.44534|55875,-0.28396,-0.87584|
56000,-0.25983,-0.67865|56125,0.12766,0.03789|56250,0.43520,0.72825|56375,0.28348,0.90376|
56500,-0.25094,0.53640|56625,-0.70083,0.05978|56750,-0.62286,-0.09221|56875,-0.04215,0.13039|
57000,0.55849,0.35681|57125,0.69401,0.20431|57250,0.29559,-0.30854|57375,-0.23050,-0.73931|
57500,-0.40592,-0.63612|57625,-0.11676,0.02872|57750,0.27053,0.78030|57875,0.31197,0.99997|
58000,-0.09113,0.70783|58125,-0.55647,0.08125|58250,-0.61013,-0.29456|58375,-0.12825,-0.19304|
58500,0.51582,0.11224|58625,0.77364,0.18759|58750,0.44620,-0.12390|58875,-0.16113,-0.51543|
59000,-0.51501,-0.51733|59125,-0.35303,0.02560|59250,0.08366,0.76379|59375,0.31560,0.99997|
59500,0.08937,0.81113|59625,-0.35965,0.09483|59750,-0.54066,-0.45950|59875,-0.20235,-0.48980|
60000,0.41635,-0.12247|60125,0.77542,0.17457|60250,0.54834,0.09264|60375,-0.08247,-0.22672|
60500,-0.57995,-0.34134|60625,-0.55482,0.02756|60750,-0.10538,0.67631|60875,0.29469,0.99997|
61000,0.26533,0.83700|61125,-0.12484,0.10424|61250,-0.42153,-0.57778|61375,-0.26069,-0.72137|
61500,0.27312,-0.32799|61625,0.70053,0.16720|61750,0.59681,0.31967|61875,0.00464,0.09660|
62000,-0.58921,-0.12657|62125,-0.69945,0.02489|62250,-0.27871,0.52468|62375,0.25329,0.92557|
62500,0.41872,0.78783|62625,0.12500,0.10839|62750,-0.26553,-0.62753|62875,-0.29769,-0.86804|
63000,0.09876,-0.48255|63125,0.55515,0.16173|63250,0.58637,0.52870|63375,0.09164,0.42004|
63500,-0.54133,0.10268|63625,-0.77480,0.02258|63750,-0.42119,0.32288|63875,0.19171,0.69339|
64000,0.53627,0.67224|64125,0.35685,0.11854|64250,-0.08758,-0.60099|64375,-0.31387,-0.91768|
64500,-0.08677,-0.57458|64625,0.35529,0.16131|64750,0.52143,0.70638|64875,0.16949,0.70889|
65000,-0.43865,0.32287|65125,-0.77639,0.01444|65250,-0.51797,0.09310|65375,0.11829,0.39946|
65500,0.60505,0.50101|65625,0.55817,0.12979|65750,0.09106,-0.50085|65875,-0.30872,-0.86320|
66000,-0.26977,-0.59160|66125,0.11954,0.15604|66250,0.40607,0.82082|66375,0.23600,0.93558|
66500,-0.29194,0.51314|66625,-0.69627,0.00469|66750,-0.56826,-0.14910|66875,0.03236,0.07623|
67000,0.61670,0.29878|67125,0.70035,0.14666|67250,0.25940,-0.33659|67375,-0.27727,-0.70735|
67500,-0.43196,-0.53816|67625,-0.12806,0.14909|67750,0.25944,0.86804|67875,0.28890,0.99997|
68000,-0.11174,0.65361|68125,-0.54888,-0.00630|68250,-0.55843,-0.37144|68375,-0.05430,-0.24383|
68500,0.56892,0.08325|68625,0.77345,0.16957|68750,0.39474,-0.12057|68875,-0.22500,-0.47015|
69000,-0.55640,-0.42326|69125,-0.35984,0.13512|69250,0.09206,0.83607|69375,0.31808,0.99997|
69500,0.08526,0.73152|69625,-0.34855,-0.01620|69750,-0.49909,-0.54877|69875,-0.14061,-0.52867|
70000,0.46204,-0.12163|70125,0.77087,0.19862|70250,0.49299,0.12789|70375,-0.15653,-0.17471|
70500,-0.62722,-0.26337|70625,-0.55817,0.10948|70750,-0.07837,0.72333|70875,0.32206,0.99997|
71000,0.27643,0.74315|71125,-0.11490,-0.01649|71250,-0.39523,-0.66946|71375,-0.21597,-0.74794|
71500,0.30709,-0.29433|71625,0.69188,0.22630|71750,0.53750,0.38056|71875,-0.07301,0.15009|
72000,-0.64165,-0.07235|72125,-0.69931,0.07707|72250,-0.23656,0.54201|72375,0.30286,0.88580|
72500,0.44691,0.68861|72625,0.13160,-0.00674|72750,-0.25730,-0.70965|72875,-0.27896,-0.87999|
73000,0.11852,-0.41901|73125,0.54314,0.25254|73250,0.53119,0.61003|73375,0.01648,0.46667|
73500,-0.59118,0.12870|73625,-0.76863,0.03449|73750,-0.36724,0.31276|73875,0.26152,0.64469|
74000,0.57583,0.57945|74125,0.36321,0.01401|74250,-0.09923,-0.66741|74375,-0.31987,-0.90829|
74500,-0.08228,-0.48615|74625,0.34154,0.27472|74750,0.47933,0.79122|74875,0.11125,0.74522|
75000,-0.47974,0.31329|75125,-0.76471,-0.01412|75250,-0.45961,0.05205|75375,0.19594,0.34374|
75500,0.65091,0.42479|75625,0.55680,0.05134|75750,0.06292,-0.54211|75875,-0.33715,-0.83281|
76000,-0.28418,-0.49095|76125,0.10953,0.27908|76250,0.38151,0.91109|76375,0.19516,0.95451|
76500,-0.32098,0.47053|76625,-0.68337,-0.06350|76750,-0.50557,-0.21076|76875,0.11092,0.02448|
77000,0.66458,0.24980|77125,0.69491,0.10387|77250,0.21273,-0.34854|77375,-0.32846,-0.66268|
77500,-0.45961,-0.43764|77625,-0.13445,0.26426|77750,0.25462,0.94455|77875,0.26754,0.99997|
78000,-0.12677,0.58290|78125,-0.53702,-0.10205|78250,-0.50527,-0.44588|78375,0.01810,-0.28690|
78500,0.61296,0.06432|78625,0.76531,0.16771|78750,0.33902,-0.10133|78875,-0.29400,-0.41663|
79000,-0.59569,-0.33329|79125,-0.36409,0.23542|79250,0.10678,0.89196|79375,0.32387,0.99997|
79500,0.08446,0.63948|79625,-0.33467,-0.13205|79750,-0.45895,-0.63295|79875,-0.08082,-0.55566|
80000,0.49786,-0.10444|80125,0.75686,0.23312|80250,0.42659,0.17181|80375,-0.23179,-0.11522|
80500,-0.67452,-0.19171|80625,-0.55391,0.18322|80750,-0.04469,0.75468|80875,0.35439,0.99997|
81000,0.29215,0.63824|81125,-0.10327,-0.13869|81250,-0.37039,-0.75023|81375,-0.17693,-0.75576|
81500,0.33403,-0.24271|81625,0.67416,0.29978|81750,0.47422,0.44408|81875,-0.14912,0.20082|
82000,-0.68509,-0.02585|82125,-0.68863,0.11256|82250,-0.18470,0.54791|82375,0.35526,0.83347|
82500,0.47453,0.58647|82625,0.13748,-0.12293|82750,-0.25217,-0.77640|82875,-0.26410,-0.86491|
83000,0.13194,-0.34171|83125,0.52594,0.35352|83250,0.47803,0.68743|83375,-0.05403,0.50654|
83500,-0.63195,0.13776|83625,-0.75675,0.02859|83750,-0.30645,0.28910|83875,0.32707,0.58297|
84000,0.61315,0.48512|84125,0.36287,-0.08210|84250,-0.11657,-0.71485|84375,-0.33005,-0.87412|
84500,-0.08525,-0.38725|84625,0.32824,0.38819|84750,0.43621,0.87290|84875,0.05291,0.76596|
85000,-0.51560,0.28909|85125,-0.74709,-0.05978|85250,-0.39243,0.00547|85375,0.27074,0.28728|
85500,0.69079,0.35634|85625,0.55051,-0.01279|85750,0.02624,-0.56378|85875,-0.37001,-0.78513|
86000,-0.29877,-0.38294|86125,0.09709,0.39863|86250,0.35730,0.98377|86375,0.16095,0.95313|
86500,-0.34586,0.41380|86625,-0.66301,-0.13818|86750,-0.44297,-0.27535|86875,0.19019,-0.02252|
87000,0.70646,0.20933|87125,0.68056,0.07673|87250,0.15969,-0.34410|87375,-0.38404,-0.60348|
87500,0,-0.33145|87625,0,0.37921|87750,0,0.99997|87875,0,0.99997|88000,0,0.49636|88125,0,-0.20501|
88250,0,-0.52463|88375,0,-0.32058|88500,0,0.06401|88625,0,0.17919|88750,0,-0.07422|88875,0,-0.35356|
89000,0,-0.24166|89125,0,0.32310|89250,0,0.93065|89375,0,0.99997|89500,0,0.53466|89625,0,-0.24799|
89750,0,-0.70925|89875,0,-0.56917|90000,0.52657,-0.07097|90125,0.73247,0.28302|
90250,0.35956,0.22126|90375,-0.30603,-0.05929|90500,-0.71004,-0.12505|90625,-0.54067,0.24174|
90750,-0.00403,0.77012|90875,0.39212,0.95565|91000,0.30782,0.52664|91125,-0.09367,-0.25692|
91250,-0.34847,-0.81402|91375,-0.14548,-0.74719|91500,0.35297,-0.17865|91625,0.65129,0.38325|
91750,0.40681,0.50818|91875,-0.22555,0.24436|92000,-0.72348,0.00437|92125,-0.66899,0.13429|
92250,-0.13071,0.53636|92375,0.40853,0.77230|92500,0.49936,0.47862|92625,0.13817,-0.22881|
92750,-0.25359,-0.82803|92875,-0.25469,-0.83562|93000,0.13659,-0.24800|93125,0.50273,0.45850|
93250,0.42286,0.75879|93375,-0.11884,0.53322|93500,-0.66560,0.13344|93625,-0.73054,0.01187|
93750,-0.23747,0.25372|93875,0.39457,0.52044|94000,0.64626,0.39778|94125,0.35294,-0.16575|
94250,-0.14126,-0.74158|94375,-0.34631,-0.82677|94500,-0.09236,-0.27880|94625,0.31113,0.50443|
94750,0.39578,0.94534|94875,0.00382,0.77187|95000,-0.54018,0.24926|95125,-0.71748,-0.11158|
95250,-0.32270,-0.04887|95375,0.34470,0.23152|95500,0.72799,0.29342|95625,0.53132,-0.06378|
95750,-0.02198,-0.57114|95875,-0.41002,-0.72443|96000,-0.31708,-0.26900|96125,0.08980,0.51498|
96250,0.33856,0.99997|96375,0.13319,0.93700|96500,-0.35628,0.33838|96625,-0.63471,-0.22460|
96750,-0.37364,-0.34171|96875,0.26091,-0.06645|97000,0.73786,0.18023|97125,0.65691,0.06158|
97250,0.09687,-0.32669|97375,-0.43894,-0.53805|97500,-0.51228,-0.22659|97625,-0.13727,0.47738|
97750,0.25617,0.99997|97875,0.25232,0.99997|98000,-0.13795,0.39512|98125,-0.49277,-0.31292|
98250,-0.39227,-0.59380|98375,0.14705,-0.34207|98500,0.67646,0.07307|98625,0.71298,0.20393|
98750,0.20043,-0.03469|98875,-0.42793,-0.28832|99000,-0.65817,-0.15497|99125,-0.34645,0.39865|
99250,0.15542,0.95175|99375,0.35581,0.99635|99500,0.09491,0.41976|99625,-0.30184,-0.36283|
99750,-0.37837,-0.77389|99875,0.01708,-0.56817|100000,0.54688,-0.02357|100125,0.70199,0.34392|
100250,0.28647,0.27939|100375,-0.37822,-0.00449|100500,-0.74128,-0.06704|100625,-0.52015,0.28269|
100750,0.04408,0.76708|100875,0.43071,0.88800|101000,0.32446,0.40971|101125,-0.08711,-0.36850|
101250,-0.33313,-0.86871|101375,-0.12210,-0.72044|101500,0.36095,-0.09481|101625,0.61929,0.46946|
101750,0.34166,0.57354|101875,-0.29336,0.28262|102000,-0.75186,0.02848|102125,-0.63854,0.14055|
102250,-0.06562,0.51169|102375,0.46576,0.70134|102500,0.52150,0.37426|102625,0.13493,-0.32283|
102750,-0.26153,-0.86060|102875,-0.25248,-0.78829|103000,0.13621,-0.14280|103125,0.48077,0.56468|
103250,0.36479,0.82313|103375,-0.17375,0.54806|103500,-0.68699,0.11522|103625,-0.69540,-0.01898|
103750,-0.16298,0.20978|103875,0.46159,0.45531|104000,0.66882,0.31544|104125,0.33685,-0.23133|
104250,-0.17244,-0.75727|104375,-0.36527,-0.76287|104500,-0.10090,-0.16194|104625,0.29348,0.61891|
104750,0.36090,0.99923|104875,-0.03594,0.76047|105000,-0.55201,0.19239|105125,-0.68202,-0.17763|
105250,-0.24597,-0.10756|105375,0.41359,0.17816|105500,0.75282,0.24323|105625,0.50385,-0.09979|
105750,-0.07011,-0.55888|105875,-0.44897,-0.64961|106000,-0.33398,-0.15418|106125,0.08415,0.62012|
106250,0.32566,0.99997|106375,0.11007,0.89984|106500,-0.36144,0.25340|106625,-0.60177,-0.31603|
106750,-0.30802,-0.40493|106875,0.32671,-0.09830|107000,0.75984,0.16802|107125,0.62117,0.06422|
107250,0.03195,-0.29324|107375,-0.49551,-0.46169|107500,-0.53361,-0.12177|107625,-0.12917,0.56703|
107750,0.26761,0.99997|107875,0.25385,0.95789|108000,-0.13550,0.28780|108125,-0.46624,-0.41857|
108250,-0.33883,-0.65214|108375,0.20591,-0.34798|108500,0.69434,0.09674|108625,0.67313,0.23996|
108750,0.12711,0.01330|108875,-0.49306,-0.22366|109000,-0.67981,-0.07848|109125,-0.32685,0.46134|
109250,0.18882,0.95586|109375,0.37751,0.92464|109500,0.10491,0.30104|109625,-0.28897,-0.47157|
109750,-0.34290,-0.82462|109875,0.05533,-0.54857|110000,0.55836,0.04045|110125,0.66035,0.41384|
110250,0.20756,0.33268|110375,-0.44820,0.04262|110500,-0.76293,-0.02148|110625,-0.48569,0.31041|
110750,0.09862,0.74974|110875,0.47051,0.80976|111000,0.34193,0.29378|111125,-0.08348,-0.46933|
111250,-0.32044,-0.90378|111375,-0.10319,-0.67871|111500,0.36377,-0.00445|111625,0.58341,0.55921|
111750,0.27194,0.63211|111875,-0.35780,0.30814|112000,-0.76779,0.03433|112125,-0.59998,0.13096|
112250,0.00322,0.47509|112375,0.52243,0.62461|112500,0.54094,0.27251|112625,0.12304,-0.40639|
112750,-0.27204,-0.87632|112875,-0.25463,-0.72018|113000,0.13416,-0.03244|113125,0.45223,0.67086|
113250,0.31435,0.87917|113375,-0.22692,0.54513|113500,-0.69905,0.08439|113625,-0.65038,-0.06408|
113750,-0.08869,0.15968|113875,0.52618,0.39130|114000,0.68878,0.23901|114125,0.31485,-0.28416|
114250,-0.20820,-0.74916|114375,-0.38927,-0.68303|114500,-0.11159,-0.04162|114625,0.27965,0.72505|
114750,0.32664,0.99997|114875,-0.07054,0.73349|115000,-0.55610,0.12575|115125,-0.63827,-0.24993|
115250,-0.17193,-0.16265|115375,0.47946,0.13549|115500,0.76722,0.20601|115625,0.47184,-0.11908|
115750,-0.12720,-0.53445|115875,-0.49134,-0.56661|116000,-0.34692,-0.03821|116125,0.08384,0.71502|
116250,0.31768,0.99997|116375,0.09479,0.84761|116500,-0.36130,0.15321|116625,-0.56348,-0.40705|
116750,-0.23829,-0.46030|116875,0.38463,-0.11767|117000,0.77394,0.16978|117125,0.57659,0.07820|
117250,-0.03954,-0.25285|117375,-0.55051,-0.38565|117500,-0.54800,-0.02393|117625,-0.11641,0.63987|
117750,0.28399,0.99997|117875,0.25873,0.88449|118000,-0.12916,0.17087|118125,-0.43751,-0.52114|
118250,-0.28688,-0.70121|118375,0.25154,-0.34169|118500,0.70013,0.13775|118625,0.62697,0.28763|
118750,0.04976,0.06578|118875,-0.55570,-0.15804|119000,-0.69553,-0.00666|119125,-0.29916,0.50737|
119250,0.23026,0.94092|119375,0.40172,0.84046|119500,0.11845,0.18076|119625,-0.27135,-0.57528|
119750,-0.31385,-0.85744|119875,0.08596,-0.50988|120000,0.55945,0.11512|120125,0.61520,0.48696|
120250,0.13192,0.39008|120375,-0.50982,0.08452|120500,-0.77290,0.01073|120625,-0.44795,0.32362|
120750,0.15838,0.71893|120875,0.51310,0.72248|121000,0.35234,0.18008|121125,-0.08365,-0.55747|
121250,-0.31651,-0.91924|121375,-0.08983,-0.61500|121500,0.36020,0.09718|121625,0.54425,0.65442|
121750,0.20489,0.68481|121875,-0.41199,0.32292|122000,-0.77577,0.02642|122125,-0.55306,0.10762|
122250,0.07758,0.43014|122375,0.57609,0.54503|122500,0.55421,0.17656|122625,0.10462,-0.47137|
122750,-0.29360,-0.87441|122875,-0.26519,-0.64081|123000,0.12484,0.08734|123125,0.42347,0.77093|
123250,0.26044,0.92052|123375,-0.27041,0.52757|123500,-0.69923,0.03518|123625,-0.59822,-0.11514|
123750,-0.00760,0.10614|123875,0.58542,0.33093|124000,0.69831,0.17623|124125,0.28034,-0.32300|
124250,-0.25246,-0.72705|124375,-0.41593,-0.59385|124500,-0.12062,0.08107|124625,0.26733,0.81954|
124750,0.30095,0.99997|124875,-0.09962,0.68591|
