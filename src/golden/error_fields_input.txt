a,b|18,20|2651,2528|2969,2730|502,162|-2060,-2481|-2302,-2777|36,-461|2725,2233|3323,2865|1081,690|
-1816,-2118|-2696,-2891|-762,-840|1938,1986|2812,2980|813,1093|-2116,-1743|-3412,-2970|-1868,-1383|
1145,1646|2479,2962|1126,1563|-1732,-1371|-3287,-3022|-1884,-1732|1208,1238|3111,3016|2102,1889|
-693,-1011|-2507,-2912|-1610,-2073|1267,772|3331,2832|2672,2205|-167,-577|-2354,-2683|-2114,-2337|
426,321|2724,2742|2451,2592|-391,-135|-3030,-2678|-3043,-2613|-675,-196|1973,2472|2239,2729|
-157,292|-2728,-2348|-3066,-2778|-786,-607|#1,2|2058,2116|2951,2885|1035,850|-1752,-2047|
-2577,-2962|-600,-1052|2370,1880|3417,2920|1750,1273|-1287,-1712|-2685,-3034|-1172,-1418|1623,1489|
2997,2986|1595,1707|-1467,-1239|-3374,-3045|-2231,-1817|644,1112|2421,2919|1520,2016|-1368,-907|
-3268,-2870|-2442,-2131|416,623|2734,2822|2400,2363|-341,-499|-2525,-2794|-2036,-2403|675,236|
3210,2727|3113,2614|499,16|-2034,-2476|-2285,-2653|13,-260|2562,2398|2889,2848|444,527|-2452,-2250|
-3148,-2839|-1073,-677|1660,2119|2491,2984|407,906|-2388,-1917|-3389,-2973|-1419,-1084|1588,1821|
2866,2982|1364,1358|-1485,-1614|-2771,-3016|-1171,-1516|1843,1420|3487,3011|2280,1780|-695,-1187|
-2502,-2957|-1508,-1895|1269,970|3118,2927|2180,2111|-772,-719|-3070,-2896|-2650,-2367|75,453|
2328,2776|1925,2414|-838,-336|-3145,-2666|-2972,-2541|-236,120|2376,2634|2532,2677|200,223|
-2357,-2457|-2611,-2829|-90,-414|2719,2314|3326,2859|1138,641|-1667,-2163|-2375,-2839|-473,-877|
2313,1993|3140,2923|1207,1109|-1855,-1830|-3155,-3008|-1521,-1259|1357,1714|2536,2970|1043,1523|
-1918,-1418|-3411,-2925|-2029,-1584|916,1292|2701,2985|1688,1861|-1090,-1038|-2863,-2935|
-1867,-2058|1151,851|3327,2936|2608,2153|-162,-653|-2354,-2853|-1811,-2288|814,391|3096,2754|
2790,2548|-41,-169|-2667,-2671|-2688,-2568|-341,-105|2105,2441|2308,2725|-94,379|-2862,-2363|
-3290,-2797|-1046,-589|1842,2237|2559,2866|506,708|-2147,-2065|-2901,-2944|-749,-912|2087,1812|
3271,2901|1592,1151|-1166,-1652|-2562,-3061|-956,-1438|1994,1557|3407,3042|1857,1589|-1200,-1356|
-2982,-3015|-1775,-1687|909,1118|2633,2946|1547,1949|-1363,-902|-3465,-2969|-2629,-2131|268,736|
2370,2782|1894,2224|-641,-414|-2856,-2745|-2329,-2342|504,367|2915,2664|2893,2542|372,-56|
-2001,-2506|-2212,-2717|326,-179|2852,2401|3195,2811|743,451|-2123,-2307|-2674,-2737|-748,-686|
1985,2166|2596,2888|584,966|-2460,-2011|-3481,-2991|-1682,-1182|1219,1697|2556,2984|957,1310|
-1873,-1620|-3105,-2965|-1553,-1537|1535,1427|3229,3004|2042,1714|-815,-1224|-2485,-2953|
-1400,-1896|1568,1072|3382,2919|2501,2097|-461,-778|-2706,-2916|-2138,-2230|483,514|2613,2767|
2096,2361|-653,-291|-3203,-2766|-2983,-2501|-358,142|2094,2580|2227,2670|-233,139|-2780,-2504|
-2913,-2748|-410,-364|2472,2393|2985,2787|879,574|-1822,-2216|-2466,-2924|-266,-758|2548,2050|
3346,2873|1455,1037|-1529,-1867|-2819,-3056|-1063,-1186|1641,1645|2886,3011|1196,1437|-1813,-1473|
-3435,-3014|-2105,-1631|815,1313|2521,3013|1340,1795|-1502,-1110|-3290,-2988|-2206,-2011|810,884|
2943,2894|2333,2162|-428,-708|-2510,-2884|-1831,-2277|912,426|3216,2715|2973,2490|262,-171|
-2331,-2690|-2278,-2540|85,-66|2514,2485|2541,2637|23,236|-2755,-2436|-3163,-2759|-999,-534|
1745,2240|2210,2705|321,788|-2564,-2155|#N/A,-2954|-1095,-872|1811,1915|2927,2905|1267,1124|
-1534,-1790|-2668,-3023|-956,-1385|2089,1610|3571,3072|2032,1541|-997,-1447|-2645,-3023|-1414,-1703|
1352,1174|3027,2970|1862,1929|-1185,-997|-3316,-3020|-2502,-2116|313,765|2404,2895|1789,2288|
-1023,-547|-3262,-2839|-2760,-2413|78,323|2525,2658|2549,2556|-42,-156|-2391,-2620|-2218,-2551|
264,-150|2995,2524|3224,2727|900,406|-1917,-2377|-2455,-2854|-366,-677|2391,2186|2958,2871|782,819|
-2164,-2004|-3245,-2973|-1407,-1041|1360,1800|2457,2942|690,1189|-2093,-1607|-3382,-2942|
-1812,-1446|1190,1461|2829,2989|1597,1636|-1174,-1260|-2776,-2979|-1560,-1872|1420,1022|3378,2918|
2577,2081|-388,-885|-2461,-2931|-1772,-2187|995,661|3051,2820|2458,2342|-324,-315|-2834,-2703|
-2729,-2483|-211,132|2243,2668|2120,2597|-445,54|-3050,-2558|-3101,-2648|-656,-269|2077,2374|
2708,2895|489,557|-2203,-2260|-2651,-2826|-495,-782|2476,2098|3328,2882|1412,924|-1421,-1921|
-2470,-2951|-760,-1192|2107,1752|3262,3006|1582,1438|-1491,-1512|-3142,-3040|-1793,-1575|993,1318|
2556,2965|1254,1721|-1634,-1140|-3379,-2885|-2456,-1992|561,965|2572,2890|1896,2111|-727,-631|
-2811,-2839|-2135,-2282|802,540|3143,2784|2933,2499|202,-278|-2179,-2677|-2049,-2537|532,87|
2882,2510|2941,2659|304,131|-2390,-2442|-2875,-2800|-565,-373|1957,2257|2480,2870|167,623|
-2668,-2176|-3403,-2906|-1397,-925|1550,1970|2565,2906|806,1045|-1925,-1800|-2966,-2963|-1172,-1294|
1910,1675|3374,3038|1999,1580|-956,-1429|-2506,-3004|-1176,-1669|1717,1260|3425,3033|2187,1881|
-804,-1004|-2872,-2951|-2092,-2047|670,836|2563,2842|1921,2293|-965,-522|-3310,-2824|-2941,-2440|
-123,361|2243,2681|2194,2557|-476,-208|-2774,-2620|-2612,-2580|20,-72|2714,2504|3044,2730|784,382|
-1895,-2358|-2341,-2836|-66,-562|2707,2239|3258,2847|1136,808|-1863,-2089|-2821,-2929|-1048,-1031|
1736,1873|2727,2979|854,1203|-2134,-1707|-3506,-3027|-1910,-1411|1098,1588|2552,3001|1184,1566|
-1568,-1277|-3114,-2934|-1846,-1785|1185,1120|3177,2994|2229,1938|-575,-959|-2482,-2934|-1645,-2135|
1182,682|3351,2873|2723,2296|-50,-399|-2573,-2822|-2236,-2373|302,286|2591,2700|2295,2522|-314,16|
-2959,-2547|-3078,-2609|-724,-227|1944,2439|2325,2786|20,421|-2596,-2284|-3101,-2891|-756,-664|
2214,2182|3019,2862|1172,905|-1628,-1993|-2544,-2979|-635,-1117|2310,1810|3543,3058|1786,1345|
-1290,-1659|-2708,-2984|-1321,-1486|1484,1440|2929,3009|1566,1767|-1452,-1146|-3375,-2982|
-2366,-1906|491,984|2451,2949|1633,2107|-1227,-809|-3272,-2936|-2442,-2206|421,539|2768,2763|
2543,2416|-39,-281|-2409,-2753|-2133,-2553|531,57|3110,2612|3160,2668|607,152|-2053,-2441|
-2464,-2763|-166,-360|2493,2420|2731,2782|393,565|-2496,-2214|-3258,-2882|-1232,-788|1579,2068|
2473,2972|638,1119|-2276,-1846|-3314,-2956|-1494,-1233|1567,1714|3035,3061|1586,1486|-1285,-1503|
-2735,-3055|-1301,-1706|1668,1204|3401,2905|2314,1818|-664,-1129|-2578,-2986|-1709,-2032|1078,858|
3035,2933|2110,2132|-822,-678|-3076,-2816|-2735,-2380|-33,398|2234,2714|1943,2441|-689,-200|
-3204,-2755|-2961,-2585|-368,-84|2454,2631|2657,2713|361,292|-2190,-2378|-2451,-2748|-84,-471|
2791,2337|3386,2894|1205,707|-1683,-2157|-2506,-2929|-694,-1038|2190,1946|3031,2901|1173,1166|
-1875,-1760|-3166,-2934|-1730,-1395|1055,1472|2504,2975|1015,1512|-1827,#DIV/0!|-3454,-2995|
-2166,-1769|818,1128|2793,2995|1848,1932|-893,-932|-2807,-2968|-1854,-2127|1119,751|3356,2916|
2796,2310|-26,-526|-2335,-2817|-1920,-2358|698,334|2947,2675|2721,2561|47,11|-2705,-2619|
-2876,-2671|-524,-213|2067,2465|2311,2772|-5,489|-2831,-2334|-3329,-2858|-1086,-673|1878,2208|
2684,2913|686,799|-2051,-2063|-2785,-2917|-759,-1005|2187,1839|3442,3017|1826,1350|-1177,-1675|
-2532,-3021|-1051,-1503|1850,1465|3292,2998|1902,1716|-1180,-1248|-3035,-2977|-2084,-1906|711,997|
2568,2948|1564,2010|-1279,-790|-3371,-2873|-2704,-2225|133,564|2507,2860|2062,2317|-507,-368|
-2736,-2717|-2393,-2498|381,158|2868,2543|3020,2610|520,53|-1999,-2496|-2245,-2739|150,-314|
2812,2408|3167,2850|788,576|-2143,-2238|-2893,-2865|-882,-731|1822,2086|2607,2966|595,1028|
-2422,-1940|-3503,-3004|-1700,-1214|1307,1752|2680,3052|1099,1379|-1691,-1523|-3029,-2982|
-1508,-1585|1497,1302|3332,3029|2173,1782|-695,-1151|-2471,-2963|-1462,-1961|1394,921|3337,2918|
2509,2169|-384,-624|-2715,-2840|-2238,-2240|348,471|2485,2721|2080,2423|-648,-230|-3104,-2631|
-3084,-2586|-496,-3|2117,2574|2253,2645|-116,188|-2600,-2402|-2803,-2725|-334,-381|2467,2297|
3112,2834|1109,737|-1728,-2171|-2418,-2905|-367,-867|2472,1987|3354,2916|1451,1090|-1406,-1672|
-2801,-2954|-1313,-1342|1542,1635|2744,2956|1219,1535|-1838,-1436|-3471,-3007|-2249,-1754|685,1184|
2549,3017|1454,1864|-1352,-1025|-3101,-2877|-2239,-2133|792,776|2993,2855|2456,2201|-204,-556|
-2380,-2808|-1938,-2418|825,325|3173,2684|2985,2536|302,-78|-2289,-2577|-2430,-2608|3,-55|2364,2430|
2547,2731|86,381|-2741,-2357|-3240,-2790|-1033,-544|1765,2265|2454,2930|392,818|-2405,-2057|
-3170,-2920|-1122,-986|1884,1899|3097,2986|1470,1243|-1321,-1651|-2589,-3003|-1019,-1489|1951,1453|
3387,2894|2032,1570|-901,-1300|-2645,-2959|-1651,-1858|1128,1039|2873,2908|1893,2051|-1082,-812|
-3297,-2932|-2624,-2185|177,661|2366,2866|1911,2396|-800,-359|-3113,-2743|-2761,-2487|56,219|
2584,2626|2597,2517|345,144|-2259,-2568|-2308,-2704|231,-228|2905,2412|3260,2762|966,492|
-1815,-2229|-2551,-2886|-509,-742|2218,2100|2898,2905|801,928|-2174,-1930|-3263,-2920|-1504,-1085|
1311,1785|2540,3038|856,1347|-2058,-1604|-3421,-3031|-1861,-1563|1100,1291|2945,3015|1844,1789|
-1018,-1194|-2628,-2911|-1586,-1963|1386,939|3431,2944|2670,2171|-237,-718|-2447,-2878|-1861,-2218|
739,479|2883,2738|2474,2451|-383,-282|-2938,-2719|-2851,-2529|-328,78|2144,2609|2171,2666|-354,142|
-3004,-2539|-3250,-2844|-720,-398|2082,2300|2742,2841|650,627|-2016,-2162|-2650,-2909|-454,-812|
2434,2003|3418,2937|1536,1037|-1288,-1775|-2587,-3032|-853,-1229|1917,1633|3137,2963|1637,1584|
-1503,-1432|-3193,-3004|-1975,-1679|836,1225|2494,2947|1357,1850|-1511,-1013|-3403,-2928|
-2468,-2045|467,808|2679,2922|2039,2166|-610,-604|-2716,-2836|-2154,-2387|742,407|3104,2687|
2946,2474|340,-159|-2186,-2678|-2170,-2629|236,-159|2824,2517|2909,2709|410,327|-2397,-2355|
-2983,-2821|-786,-512|1792,2162|2399,2841|216,702|-2542,-2042|-3417,-2933|-1399,-962|1552,1917|
2686,2953|1073,1230|-1794,-1759|-2914,-3003|-1141,-1348|1774,1462|3345,2946|2047,1584|-889,-1382|
-2462,-2959|-1256,-1726|1544,1131|3266,2934|2213,1986|-806,-918|-2935,-2924|-2240,-2104|428,677|
2487,2836|
