t,a,b|0,-0.0003,-0.0002|125,0.2273,-0.0828|250,0.3362,-0.0553|375,0.2921,0.1074|500,0.1685,0.3274|
625,0.0889,0.4736|750,0.1345,0.4621|875,0.2828,0.3116|1000,0.4247,0.1331|1125,0.4421,0.0464|
1250,0.2991,0.0905|1375,0.0680,0.2007|1500,-0.1231,0.2532|1625,-0.1781,0.1645|1750,-0.1074,-0.0509|
1875,-0.0112,-0.2831|2000,-0.0056,-0.4050|2125,-0.1353,-0.3683|2250,-0.3368,-0.2316|
2375,-0.4817,-0.1155|2500,-0.4743,-0.1177|2625,-0.3183,-0.2342|2750,-0.1153,-0.3652|
2875,0.0103,-0.3897|3000,-0.0000,-0.2560|3125,-0.0979,-0.0188|3250,-0.1623,0.1909|
3375,-0.0988,0.2698|3500,0.0971,0.2084|3625,0.3238,0.0965|3750,0.4551,0.0564|3875,0.4244,0.1479|
4000,0.2744,0.3239|4125,0.1254,0.4649|4250,0.0842,0.4622|4375,0.1661,0.3053|4500,0.2860,0.0821|
4625,0.3196,-0.0769|4750,0.2003,-0.0965|4875,-0.0324,-0.0099|5000,-0.2546,0.0692|
5125,-0.3524,0.0341|5250,-0.2978,-0.1332|5375,-0.1700,-0.3494|5500,-0.0927,-0.4830|
5625,-0.1427,-0.4568|5750,-0.2901,-0.2967|5875,-0.4226,-0.1171|6000,-0.4278,-0.0344|
6125,-0.2731,-0.0829|6250,-0.0380,-0.1914|6375,0.1471,-0.2365|6500,0.1934,-0.1369|
6625,0.1166,0.0820|6750,0.0213,0.3083|6875,0.0220,0.4187|7000,0.1558,0.3704|7125,0.3534,0.2272|
7250,0.4873,0.1130|7375,0.4645,0.1196|7500,0.2985,0.2363|7625,0.0931,0.3603|7750,-0.0270,0.3722|
7875,-0.0113,0.2276|8000,0.0874,-0.0121|8125,0.1460,-0.2167|8250,0.0736,-0.2858|
8375,-0.1258,-0.2152|8500,-0.3475,-0.1025|8625,-0.4660,-0.0664|8750,-0.4217,-0.1617|
8875,-0.2642,-0.3358|9000,-0.1153,-0.4656|9125,-0.0784,-0.4493|9250,-0.1630,-0.2805|
9375,-0.2777,-0.0556|9500,-0.3007,0.0976|9625,-0.1711,0.1096|9750,0.0638,0.0204|9875,0.2804,-0.0559|
10000,0.3656,-0.0140|10125,0.3019,0.1575|10250,0.1702,0.3686|10375,0.0961,0.4910|
10500,0.1500,0.4496|10625,0.2968,0.2817|10750,0.4204,0.1004|10875,0.4110,0.0231|11000,0.2457,0.0759|
11125,0.0088,0.1811|11250,-0.1708,0.2181|11375,-0.2079,0.1096|11500,-0.1252,-0.1129|
11625,-0.0311,-0.3334|11750,-0.0370,-0.4310|11875,-0.1747,-0.3702|12000,-0.3681,-0.2212|
12125,-0.4897,-0.1089|12250,-0.4538,-0.1197|12375,-0.2775,-0.2366|12500,-0.0708,-0.3532|
12625,0.0444,-0.3542|12750,0.0216,-0.1976|12875,-0.0771,0.0438|13000,-0.1292,0.2418|
13125,-0.0491,0.3001|13250,0.1532,0.2215|13375,0.3695,0.1078|13500,0.4750,0.0754|
13625,0.4178,0.1746|13750,0.2521,0.3460|13875,0.1044,0.4653|14000,0.0724,0.4339|14125,0.1590,0.2552|
14250,0.2688,0.0292|14375,0.2812,-0.1184|14500,0.1417,-0.1227|14625,-0.0956,-0.0302|
14750,-0.3062,0.0420|14875,-0.3799,-0.0067|15000,-0.3045,-0.1808|15125,-0.1698,-0.3858|
15250,-0.0989,-0.4955|15375,-0.1562,-0.4412|15500,-0.3012,-0.2636|15625,-0.4153,-0.0830|
15750,-0.3929,-0.0108|15875,-0.2178,-0.0669|16000,0.0220,-0.1707|16125,0.1948,-0.1992|
16250,0.2222,-0.0819|16375,0.1337,0.1431|16500,0.0397,0.3562|16625,0.0515,0.4417|
16750,0.1930,0.3686|16875,0.3819,0.2146|17000,0.4917,0.1044|17125,0.4404,0.1188|17250,0.2546,0.2362|
17375,0.0482,0.3455|17500,-0.0619,0.3334|17625,-0.0322,0.1682|17750,0.0661,-0.0755|
17875,0.1130,-0.2667|18000,0.0244,-0.3136|18125,-0.1806,-0.2269|18250,-0.3900,-0.1115|
18375,-0.4824,-0.0834|18500,-0.4111,-0.1860|18625,-0.2390,-0.3542|18750,-0.0922,-0.4620|
18875,-0.0650,-0.4177|19000,-0.1538,-0.2293|19125,-0.2588,-0.0012|19250,-0.2607,0.1391|
19375,-0.1120,0.1355|19500,0.1273,0.0397|19625,0.3291,-0.0282|19750,0.3914,0.0262|
19875,0.3056,0.2031|20000,0.1676,0.4027|20125,0.0994,0.4989|20250,0.1611,0.4300|20375,0.3044,0.2450|
20500,0.4086,0.0649|20625,0.3731,-0.0017|20750,0.1883,0.0587|20875,-0.0522,0.1599|
21000,-0.2170,0.1795|21125,-0.2357,0.0539|21250,-0.1412,-0.1723|21375,-0.0491,-0.3783|
21500,-0.0666,-0.4504|21625,-0.2098,-0.3659|21750,-0.3929,-0.2058|21875,-0.4899,-0.0978|
22000,-0.4253,-0.1171|22125,-0.2316,-0.2342|22250,-0.0244,-0.3362|22375,0.0784,-0.3125|
22500,0.0441,-0.1381|22625,-0.0554,0.1069|22750,-0.0956,0.2904|22875,-0.0001,0.3259|
23000,0.2062,0.2318|23125,0.4081,0.1147|23250,0.4869,0.0913|23375,0.4036,0.1966|23500,0.2252,0.3607|
23625,0.0798,0.4570|23750,0.0578,0.3985|23875,0.1479,0.2014|24000,0.2475,-0.0259|
24125,0.2401,-0.1591|24250,0.0825,-0.1480|24375,-0.1581,-0.0497|24500,-0.3526,0.0149|
24625,-0.4006,-0.0457|24750,-0.3056,-0.2239|24875,-0.1644,-0.4172|25000,-0.1002,-0.5002|
25125,-0.1653,-0.4172|25250,-0.3059,-0.2244|25375,-0.4013,-0.0461|25500,-0.3520,0.0147|
25625,-0.1586,-0.0496|25750,0.0823,-0.1479|25875,0.2393,-0.1595|26000,0.2466,-0.0266|
26125,0.1478,0.2011|26250,0.0582,0.3986|26375,0.0800,0.4569|26500,0.2250,0.3605|26625,0.4029,0.1971|
26750,0.4876,0.0916|26875,0.4087,0.1146|27000,0.2058,0.2308|27125,0.0001,0.3256|
27250,-0.0955,0.2899|27375,-0.0547,0.1069|27500,0.0436,-0.1378|27625,0.0787,-0.3124|
27750,-0.0240,-0.3366|27875,-0.2314,-0.2346|28000,-0.4256,-0.1173|28125,-0.4907,-0.0975|
28250,-0.3931,-0.2065|28375,-0.2093,-0.3654|28500,-0.0660,-0.4501|28625,-0.0493,-0.3777|
28750,-0.1412,-0.1728|28875,-0.2357,0.0540|29000,-0.2176,0.1795|29125,-0.0523,0.1595|
29250,0.1877,0.0586|29375,0.3732,-0.0016|29500,0.4087,0.0645|29625,0.3046,0.2448|
29750,0.1609,0.4297|29875,0.0999,0.4988|30000,0.1675,0.4026|30125,0.3050,0.2029|30250,0.3908,0.0261|
30375,0.3296,-0.0282|30500,0.1273,0.0400|30625,-0.1118,0.1352|30750,-0.2610,0.1394|
30875,-0.2587,-0.0018|31000,-0.1533,-0.2286|31125,-0.0650,-0.4171|31250,-0.0924,-0.4618|
31375,-0.2397,-0.3539|31500,-0.4120,-0.1861|31625,-0.4825,-0.0840|31750,-0.3903,-0.1116|
31875,-0.1799,-0.2272|32000,0.0241,-0.3136|32125,0.1129,-0.2668|32250,0.0663,-0.0753|
32375,-0.0327,0.1678|32500,-0.0611,0.3340|32625,0.0478,0.3454|32750,0.2550,0.2361|
32875,0.4405,0.1192|33000,0.4913,0.1043|33125,0.3815,0.2147|33250,0.1932,0.3682|33375,0.0517,0.4417|
33500,0.0402,0.3568|33625,0.1336,0.1432|33750,0.2225,-0.0817|33875,0.1942,-0.1989|
34000,0.0218,-0.1708|34125,-0.2172,-0.0674|34250,-0.3928,-0.0109|34375,-0.4155,-0.0832|
34500,-0.3008,-0.2632|34625,-0.1555,-0.4417|34750,-0.0981,-0.4958|34875,-0.1699,-0.3868|
35000,-0.3048,-0.1810|35125,-0.3796,-0.0063|35250,-0.3053,0.0420|35375,-0.0961,-0.0305|
35500,0.1414,-0.1229|35625,0.2818,-0.1183|35750,0.2688,0.0287|35875,0.1591,0.2548|
36000,0.0722,0.4348|36125,0.1041,0.4651|36250,0.2526,0.3458|36375,0.4168,0.1743|36500,0.4756,0.0757|
36625,0.3694,0.1070|36750,0.1534,0.2213|36875,-0.0492,0.3006|37000,-0.1301,0.2424|
37125,-0.0770,0.0442|37250,0.0212,-0.1973|37375,0.0442,-0.3533|37500,-0.0705,-0.3538|
37625,-0.2774,-0.2363|37750,-0.4541,-0.1196|37875,-0.4901,-0.1086|38000,-0.3684,-0.2212|
38125,-0.1743,-0.3699|38250,-0.0374,-0.4310|38375,-0.0314,-0.3332|38500,-0.1261,-0.1129|
38625,-0.2079,0.1096|38750,-0.1711,0.2176|38875,0.0084,0.1815|39000,0.2457,0.0752|
39125,0.4107,0.0229|39250,0.4208,0.1008|39375,0.2964,0.2811|39500,0.1497,0.4495|39625,0.0961,0.4902|
39750,0.1711,0.3679|39875,0.3013,0.1575|40000,0.3664,-0.0136|40125,0.2807,-0.0557|
40250,0.0645,0.0202|40375,-0.1710,0.1100|40500,-0.3008,0.0976|40625,-0.2782,-0.0558|
40750,-0.1628,-0.2815|40875,-0.0792,-0.4494|41000,-0.1150,-0.4661|41125,-0.2645,-0.3357|
41250,-0.4213,-0.1614|41375,-0.4663,-0.0662|41500,-0.3473,-0.1022|41625,-0.1255,-0.2156|
41750,0.0730,-0.2860|41875,0.1464,-0.2167|42000,0.0874,-0.0120|42125,-0.0102,0.2272|
42250,-0.0277,0.3722|42375,0.0929,0.3600|42500,0.2989,0.2365|42625,0.4652,0.1194|
42750,0.4867,0.1130|42875,0.3531,0.2276|43000,0.1560,0.3700|43125,0.0219,0.4187|43250,0.0209,0.3082|
43375,0.1164,0.0823|43500,0.1937,-0.1375|43625,0.1468,-0.2358|43750,-0.0377,-0.1912|
43875,-0.2738,-0.0837|44000,-0.4277,-0.0343|44125,-0.4237,-0.1169|44250,-0.2903,-0.2970|
44375,-0.1427,-0.4579|44500,-0.0928,-0.4833|44625,-0.1697,-0.3490|44750,-0.2974,-0.1332|
44875,-0.3519,0.0343|45000,-0.2548,0.0694|45125,-0.0324,-0.0101|45250,0.1991,-0.0965|
45375,0.3196,-0.0764|45500,0.2855,0.0826|45625,0.1665,0.3047|45750,0.0844,0.4629|
45875,0.1254,0.4646|46000,0.2743,0.3245|46125,0.4241,0.1479|46250,0.4556,0.0558|46375,0.3241,0.0971|
46500,0.0970,0.2084|46625,-0.0983,0.2707|46750,-0.1628,0.1907|46875,-0.0975,-0.0202|
47000,-0.0002,-0.2553|47125,0.0111,-0.3892|47250,-0.1149,-0.3648|47375,-0.3187,-0.2340|
47500,-0.4742,-0.1182|47625,-0.4822,-0.1160|47750,-0.3365,-0.2311|47875,-0.1358,-0.3681|
48000,-0.0057,-0.4054|48125,-0.0107,-0.2823|48250,-0.1076,-0.0508|48375,-0.1788,0.1643|
48500,-0.1232,0.2536|48625,0.0680,0.2006|48750,0.2991,0.0904|48875,0.4427,0.0462|
49000,0.4246,0.1333|49125,0.2834,0.3115|49250,0.1342,0.4619|49375,0.0889,0.4739|49500,0.1686,0.3278|
49625,0.2923,0.1078|49750,0.3369,0.75|49875,0.2276,0.75|51250,-0.2990,0.75|51375,-0.0682,-0.2008|
51500,0.1226,-0.2532|51625,0.1783,-0.1639|51750,0.1071,0.0508|51875,0.0110,0.2823|
52000,0.0058,0.4046|52125,0.1356,0.3683|52250,0.3363,0.2317|52375,0.4823,0.1162|52500,0.4745,0.1176|
52625,0.3185,0.2341|52750,0.1148,0.3650|52875,-0.0110,0.3896|53000,0.0000,0.2556|
53125,0.0975,0.0193|53250,0.1625,-0.1903|53375,0.0982,-0.2699|53500,-0.0970,-0.2085|
53625,-0.3243,-0.0970|53750,-0.4553,-0.0559|53875,-0.4246,-0.1475|54000,-0.2744,-0.3247|
54125,-0.1251,-0.4647|54250,-0.0837,-0.4629|54375,-0.1664,-0.3047|54500,-0.2851,-0.0819|
54625,-0.3195,0.0759|54750,-0.1997,0.0960|54875,0.0321,0.0105|55000,0.2545,-0.0689|
55125,0.3520,-0.0347|55250,0.2976,0.1335|55375,0.1699,0.3495|55500,0.0927,0.4832|
55625,0.1426,0.4569|55750,0.2903,0.2967|55875,0.4238,0.1168|56000,0.4283,0.0345|56125,0.2728,0.0830|
56250,0.0380,0.1910|56375,-0.1472,0.2367|56500,-0.1933,0.1373|56625,-0.1161,-0.0822|
56750,-0.0209,-0.3084|56875,-0.0215,-0.4190|57000,-0.1557,-0.3696|57125,-0.3530,-0.2264|
57250,-0.4872,-0.1128|57375,-0.4651,-0.1198|57500,-0.2988,-0.2360|57625,-0.0935,-0.3602|
57750,0.0270,-0.3719|57875,0.0102,-0.2269|58000,-0.0876,0.0123|58125,-0.1463,0.2168|
58250,-0.0731,0.2855|58375,0.1257,0.2159|58500,0.3481,0.1028|58625,0.4660,0.0662|
58750,0.4222,0.1619|58875,0.2634,0.3360|59000,0.1154,0.4663|59125,0.0785,0.4497|59250,0.1628,0.2808|
59375,0.2781,0.0555|59500,0.3009,-0.0972|59625,0.1713,-0.1097|59750,-0.0639,-0.0204|
59875,-0.2805,0.0551|60000,-0.3666,0.0144|60125,-0.3016,-0.1577|60250,-0.1705,-0.3690|
60375,-0.0959,-0.4902|60500,-0.1501,-0.4498|60625,-0.2966,-0.2810|60750,-0.4205,-0.1003|
60875,-0.4114,-0.0229|61000,-0.2457,-0.0755|61125,-0.0085,-0.1816|61250,0.1707,-0.2181|
61375,0.2079,-0.1100|61500,0.1254,0.1128|61625,0.0302,0.3329|61750,0.0371,0.4316|
61875,0.1752,0.3698|62000,0.3684,0.2209|62125,0.4899,0.1092|62250,0.4536,0.1201|62375,0.2777,0.2365|
62500,0.0709,0.3534|62625,-0.0442,0.3536|62750,-0.0216,0.1985|62875,0.0768,-0.0439|
63000,0.1296,-0.2418|63125,0.0489,-0.3003|63250,-0.1531,-0.2223|63375,-0.3701,-0.1073|
63500,-0.4753,-0.0755|63625,-0.4175,-0.1743|63750,-0.2529,-0.3458|63875,-0.1045,-0.4645|
64000,-0.0723,-0.4344|64125,-0.1588,-0.2555|64250,-0.2689,-0.0287|64375,-0.2813,0.1186|
64500,-0.1419,0.1228|64625,0.0961,0.0303|64750,0.3053,-0.0419|64875,0.3796,0.0069|
65000,0.3052,0.1805|65125,0.1701,0.3874|65250,0.0980,0.4958|65375,0.1560,0.4409|65500,0.3011,0.2640|
65625,0.4153,0.0832|65750,0.3931,0.0109|65875,0.2178,0.0670|66000,-0.0218,0.1711|
66125,-0.1938,0.1989|66250,-0.2219,0.0818|66375,-0.1335,-0.1425|66500,-0.0408,-0.3565|
66625,-0.0517,-0.4414|66750,-0.1928,-0.3687|66875,-0.3820,-0.2141|67000,-0.4918,-0.1041|
67125,-0.4405,-0.1188|67250,-0.2548,-0.2366|67375,-0.0478,-0.3455|67500,0.0616,-0.3340|
67625,0.0325,-0.1685|67750,-0.0664,0.0753|67875,-0.1130,0.2662|68000,-0.0239,0.3132|
68125,0.1801,0.2273|68250,0.3897,0.1119|68375,0.4826,0.0839|68500,0.4114,0.1860|68625,0.2396,0.3540|
68750,0.0925,0.4619|68875,0.0650,0.4170|69000,0.1538,0.2281|69125,0.2588,0.0008|
69250,0.2606,-0.1389|69375,0.1121,-0.1357|69500,-0.1271,-0.0403|69625,-0.3298,0.0279|
69750,-0.3911,-0.0269|69875,-0.3060,-0.2031|70000,-0.1675,-0.4027|70125,-0.0994,-0.4991|
70250,-0.1610,-0.4301|70375,-0.3037,-0.2443|70500,-0.4093,-0.0650|70625,-0.3733,0.0018|
70750,-0.1881,-0.0587|70875,0.0525,-0.1598|71000,0.2169,-0.1795|71125,0.2353,-0.0547|
71250,0.1412,0.1728|71375,0.0493,0.3785|71500,0.0660,0.4511|71625,0.2092,0.3652|71750,0.3931,0.2065|
71875,0.4910,0.0977|72000,0.4257,0.1176|72125,0.2311,0.2344|72250,0.0240,0.3367|
72375,-0.0788,0.3128|72500,-0.0435,0.1373|72625,0.0549,-0.1070|72750,0.0959,-0.2902|
72875,-0.0003,-0.3250|73000,-0.2063,-0.2314|73125,-0.4088,-0.1151|73250,-0.4876,-0.0913|
73375,-0.4032,-0.1962|73500,-0.2242,-0.3606|73625,-0.0794,-0.4573|73750,-0.0578,-0.3993|
73875,-0.1477,-0.2010|74000,-0.2475,0.0266|74125,-0.2401,0.1593|74250,-0.0821,0.1483|
74375,0.1578,0.0500|74500,0.3523,-0.0143|74625,0.4003,0.0459|74750,0.3055,0.2244|
74875,0.1648,0.4169|75000,0.1000,0.4999|75125,0.1650,0.4177|75250,0.3056,0.2247|75375,0.4007,0.0462|
75500,0.3527,-0.0151|75625,0.1577,0.0494|75750,-0.0821,0.1478|75875,-0.2396,0.1592|
76000,-0.2476,0.0266|76125,-0.1478,-0.2014|76250,-0.0575,-0.3993|76375,-0.0802,-0.4578|
76500,-0.2248,-0.3606|76625,-0.4035,-0.1968|76750,-0.4871,-0.0915|76875,-0.4085,-0.1146|
77000,-0.2062,-0.2309|77125,-0.0007,-0.3251|77250,0.0955,-0.2899|77375,0.0553,-0.1061|
77500,-0.0442,0.1380|77625,-0.0785,0.3125|77750,0.0239,0.3364|77875,0.2304,0.2344|
78000,0.4253,0.1169|78125,0.4899,0.0980|78250,0.3936,0.2060|78375,0.2093,0.3657|78500,0.0663,0.4510|
78625,0.0495,0.3780|78750,0.1405,0.1728|78875,0.2346,-0.0546|79000,0.2175,-0.1795|
79125,0.0518,-0.1600|79250,-0.1883,-0.0585|79375,-0.3737,0.0017|79500,-0.4088,-0.0644|
79625,-0.3042,-0.2447|79750,-0.1607,-0.4293|79875,-0.0993,-0.4986|80000,-0.1679,-0.4027|
80125,-0.3059,-0.2035|80250,-0.3910,-0.0266|80375,-0.3294,0.0278|80500,-0.1273,-0.0401|
80625,0.1121,-0.1358|80750,0.2608,-0.1395|80875,0.2583,0.0007|81000,0.1535,0.2287|
81125,0.0660,0.4172|81250,0.0927,0.4621|81375,0.2394,0.3540|81500,0.4115,0.1858|81625,0.4827,0.0835|
81750,0.3894,0.1116|81875,0.1799,0.2270|82000,-0.0242,0.3136|82125,-0.1125,0.2665|
82250,-0.0659,0.0762|82375,0.0331,-0.1687|82500,0.0616,-0.3341|82625,-0.0476,-0.3459|
82750,-0.2552,-0.2363|82875,-0.4400,-0.1191|83000,-0.4912,-0.1039|83125,-0.3817,-0.2140|
83250,-0.1922,-0.3689|83375,-0.0519,-0.4416|83500,-0.0403,-0.3566|83625,-0.1340,-0.1429|
83750,-0.2217,0.0821|83875,-0.1946,0.1991|84000,-0.0217,0.1706|84125,0.2174,0.0670|
84250,0.3933,0.0112|84375,0.4158,0.0824|84500,0.3014,0.2636|84625,0.1554,0.4407|84750,0.0980,0.4956|
84875,0.1692,0.3866|85000,0.3049,0.1811|85125,0.3798,0.0067|85250,0.3058,-0.0416|
85375,0.0959,0.0303|85500,-0.1419,0.1228|85625,-0.2811,0.1183|85750,-0.2683,-0.0283|
85875,-0.1587,-0.2549|86000,-0.0722,-0.4342|86125,-0.1045,-0.4647|86250,-0.2526,-0.3456|
86375,-0.4171,-0.1747|86500,-0.4753,-0.0750|86625,-0.3696,-0.1074|86750,-0.1531,-0.2216|
86875,0.0482,-0.3003|87000,0.1298,-0.2426|87125,0.0768,-0.0437|87250,-0.0215,0.1980|
87375,-0.0448,0.3535|87500,0.0710,0.3535|87625,0.2772,0.2371|87750,0.4539,0.1197|
87875,0.4904,0.1090|88000,0.3684,0.2208|88125,0.1746,0.3705|88250,0.0371,0.4310|88375,0.0311,0.3326|
88500,0.1258,0.1129|88625,0.2083,-0.1096|88750,0.1707,-0.2175|88875,-0.0083,-0.1818|
89000,-0.2462,-0.0760|89125,-0.4116,-0.0238|89250,-0.4201,-0.1012|89375,-0.2964,-0.2809|
89500,-0.1496,-0.4499|89625,-0.0956,-0.4903|89750,-0.1703,-0.3681|89875,-0.3021,-0.1575|
90000,-0.3666,0.0139|90125,-0.2808,0.0558|90250,-0.0645,-0.0204|90375,0.1708,-0.1097|
90500,0.3009,-0.0977|90625,0.2773,0.0555|90750,0.1637,0.2806|90875,0.0784,0.4488|
91000,0.1152,0.4657|91125,0.2638,0.3362|91250,0.4213,0.1622|91375,0.4665,0.0662|91500,0.3481,0.1026|
91625,0.1258,0.2161|91750,-0.0734,0.2857|91875,-0.1463,0.2161|92000,-0.0870,0.0121|
92125,0.0104,-0.2268|92250,0.0275,-0.3720|92375,-0.0929,-0.3600|92500,-0.2985,-0.2357|
92625,-0.4658,-0.1197|92750,-0.4868,-0.1127|92875,-0.3531,-0.2263|93000,-0.1561,-0.3700|
93125,-0.0213,-0.4188|93250,-0.0205,-0.3084|93375,-0.1166,-0.0823|93500,-0.1936,0.1370|
93625,-0.1472,0.2359|93750,0.0386,0.1913|93875,0.2731,0.0833|94000,0.4270,0.0351|
94125,0.4237,0.1177|94250,0.2900,0.2968|94375,0.1423,0.4568|94500,0.0928,0.4830|94625,0.1697,0.3490|
94750,0.2975,0.1332|94875,0.3521,-0.0350|
