2049,2053|2522,1578|2853,1245|2946,1151|2770,1323|2380,1714|1896,2205|1454,2644|1189,2909|1174,2921|
1426,2670|1860,2242|2353,1747|2748,1348|2939,1158|2864,1229|2551,1545|2083,2014|1608,2489|1262,2840|
1146,2945|1306,2790|1679,2418|2169,1931|2620,1480|2897,1193|2928,1167|2694,1403|2267,1826|1783,2319|
1365,2728|1160,2938|1217,2881|1518,2580|1976,2120|2461,1635|2817,1278|2945,1143|2811,1289|2446,1650|
1963,2131|1507,2592|1210,2888|1161,2934|1377,2717|1794,2303|2286,1813|2702,1394|2927,1166|2894,1203|
2606,1491|2150,1946|1667,2427|1296,2800|1149,2946|1268,2828|1623,2476|2101,1998|2564,1539|2872,1223|
2937,1156|2739,1356|2337,1762|1844,2251|1413,2682|1173,2920|1190,2906|1464,2633|1909,2186|2396,1696|
2780,1315|2945,1152|2849,1254|2507,1587|2032,2062|1563,2536|1237,2856|1156,2943|1337,2760|1733,2366|
2217,1881|2650,1439|2910,1186|2916,1180|2654,1435|2220,1874|1732,2364|1333,2763|1154,2941|1235,2863|
1561,2534|2032,2066|2505,1590|2842,1255|2944,1150|2783,1312|2403,1697|1913,2185|1470,2632|1192,2905|
1174,2921|1412,2687|1840,2255|2336,1763|2738,1357|2940,1155|2875,1220|2566,1528|2099,1996|1624,2467|
1273,2825|1150,2950|1294,2801|1660,2433|2152,1945|2605,1495|2894,1202|2930,1166|2710,1387|2286,1807|
1799,2296|1380,2712|1162,2934|1207,2889|1502,2593|1959,2134|2443,1655|2807,1289|2948,1147|2820,1278|
2464,1636|1983,2114|1518,2574|1218,2877|1157,2940|1366,2728|1771,2319|2270,1830|2693,1406|2925,1171|
2900,1196|2622,1474|2169,1924|1687,2410|1310,2786|1147,2941|1257,2837|1604,2491|2078,2020|2545,1550|
2867,1229|2944,1154|2754,1343|2354,1745|1864,2228|1429,2666|1178,2918|1183,2914|1448,2649|1890,2204|
2379,1716|2770,1329|2948,1155|2851,1244|2524,1573|2052,2044|1577,2515|1248,2850|1154,2944|1322,2773|
1710,2388|2197,1900|2642,1453|2908,1188|2921,1179|2673,1423|2240,1857|1748,2348|1347,2747|1153,2938|
1228,2865|1543,2551|2011,2085|2489,1607|2832,1260|2946,1147|2790,1301|2416,1680|1930,2164|1480,2616|
1199,2896|1171,2930|1403,2698|1824,2271|2313,1781|2726,1370|2936,1161|2882,1213|2578,1521|2120,1972|
1637,2455|1283,2817|1146,2951|1280,2814|1653,2449|2131,1968|2581,1509|2884,1205|2936,1161|2720,1377|
2305,1785|1814,2279|1391,2700|1167,2932|1202,2895|1490,2609|1940,2154|2423,1672|2798,1301|2946,1147|
2831,1269|2479,1615|2002,2092|1539,2557|1221,2872|1155,2942|1355,2743|1753,2339|2245,1845|2681,1414|
2919,1173|2904,1191|2635,1459|2190,1908|1703,2397|1317,2777|1149,2943|1249,2849|1587,2510|2060,2039|
2533,1562|2854,1241|2945,1154|2766,1330|2369,1725|1880,2213|1447,2649|1185,2916|1183,2914|1434,2660|
1870,2224|2361,1734|2759,1339|2941,1153|2861,1234|2538,1559|2070,2028|1597,2503|1255,2839|1154,2945|
1309,2785|1693,2399|2176,1916|2626,1467|2900,1194|2922,1173|2686,1409|2261,1842|1764,2329|1363,2734|
1153,2936|1219,2874|1529,2569|1992,2101|2469,1628|2823,1269|2947,1153|2801,1291|2434,1659|1951,2143|
1494,2599|1204,2889|1165,2932|1388,2710|1802,2291|2295,1798|2713,1383|2932,1165|2886,1207|2594,1499|
2139,1958|1658,2440|1287,2807|1151,2950|1275,2822|1628,2467|2107,1985|2569,1522|2875,1219|2936,1159|
4095,1364|2323,1772|1831,2261|1408,2688|1171,2925|1200,2897|1471,2625|1919,2174|2411,1684|2787,1310|
2949,1148|2840,1256|2497,1599|2021,2077|1554,2542|1231,2864|1156,2943|1340,2754|1739,2355|2233,1867|
2663,1431|2914,1178|2910,1183|2648,1440|2208,1887|1718,2374|1325,2766|1152,2944|1241,2854|1572,2529|
2038,2058|2515,1579|2848,1248|2949,1150|2777,1320|2389,1710|1900,2195|1459,2640|1190,2908|1180,2920|
1423,2673|1854,2241|2340,1749|2747,1345|2939,1155|2871,1226|2556,1539|2087,2004|1612,2485|1266,2830|
1152,2948|1300,2792|1676,2422|2160,1933|2609,1489|2895,1204|2930,1170|2702,1397|2276,1816|1784,2309|
1374,2721|1164,2934|1214,2883|1513,2583|1974,2125|2451,1637|2817,1281|2947,1146|2816,1280|2454,1646|
1972,2126|1509,2588|1213,2886|1160,2934|1372,2723|1786,2306|2274,1817|2696,1396|2930,1169|2894,1204|
2609,1485|2156,1933|1676,2419|1298,2793|1147,2947|1264,2833|1612,2485|2092,2004|2555,1541|2870,1226|
2937,1153|2746,1350|2344,1757|1852,2242|1423,2676|1174,2922|1186,2905|1460,2638|1906,2194|2394,1707|
2774,1318|2945,1155|2850,1250|2514,1581|2040,2057|1568,2530|1244,2859|1154,2942|1332,2764|1722,2376|
2212,1887|2652,1446|2911,1183|2915,1178|2665,1432|2227,1871|1739,2359|1341,2753|1153,2943|1235,2860|
1554,2542|2018,2076|2497,1597|2843,1259|2949,1151|2785,1309|2403,1691|1921,2175|1474,2624|1199,2902|
1173,2926|1410,2686|1835,2262|2326,1772|2735,1361|2936,1158|2873,1221|2573,1527|2108,1989|1628,2465|
1271,2823|1147,2948|1289,2807|1656,2439|2138,1956|2598,1500|2887,1206|2932,1164|2714,1384|2295,1804|
1803,2293|1384,2710|1160,2932|1202,2891|1497,2600|1951,2144|2436,1659|2804,1290|2947,1149|2824,1273|
2470,1627|1991,2106|1528,2568|1217,2875|1157,2940|1363,2733|1771,2328|2259,1835|2687,1408|2922,1172|
2902,1195|2623,1467|2179,1922|1690,2407|1311,2785|1146,2945|1255,2840|1596,2499|2069,2025|2539,1557|
2862,1235|2946,1154|2756,1340|2360,1736|1868,2225|1433,2660|1181,2916|1185,2914|1443,2653|1884,2209|
2370,1722|2763,1332|2945,1152|2854,1240|2529,1566|2060,2038|1584,2510|1251,2847|1152,2948|1322,2776|
1702,2392|2193,1905|2634,1460|2902,1193|2920,1176|2672,1421|2248,1851|1758,2340|1352,2745|1156,2939|
1228,2870|1539,2557|2005,2093|2479,1616|2830,1265|2948,1148|2798,1300|2423,1673|1939,2155|1488,2610|
1202,2893|1170,2930|1392,2701|1817,2278|2306,1786|2722,1374|2935,1165|2890,1211|2585,1509|2129,1968|
1643,2447|1280,2812|1145,2949|1281,2819|1641,2456|2123,1975|2585,1515|2886,1212|2938,1161|2726,1373|
2318,1784|1821,2274|1397,2698|1166,2928|1201,2896|1485,2614|1932,2162|2423,1676|2793,1303|2950,1146|
2835,1262|2486,1613|2005,2087|1546,2557|1226,2868|1155,2940|1350,2745|1751,2346|2237,1855|2673,1428|
2918,1175|2909,1188|2639,1454|2195,1902|1710,2387|1321,2774|1150,2945|1247,2847|1583,2515|2051,2045|
2525,1574|2858,1245|2944,1150|2766,1327|2380,1716|1889,2204|1450,2650|1187,2909|1181,2917|1433,2666|
1865,2231|2356,1740|2752,1343|2939,1154|2865,1231|2546,1552|2076,2022|1603,2492|1258,2838|1149,2949|
1307,2786|1684,2410|2170,1924|2618,1478|2898,1194|2928,1168|2690,1409|2262,1830|1773,2318|1365,2733|
1158,0|1218,2877|1521,2577|1985,2111|2466,1634|2819,1274|2950,1153|2811,1291|2442,1656|1957,2138|
1502,2593|1208,2890|1164,2932|1382,2713|1795,2293|2289,1808|2707,1391|2931,1167|2895,1204|2603,1494|
2146,1948|1662,2430|1292,2801|1147,2945|1272,2828|1626,2475|2103,1994|2569,1530|2877,1222|2941,1159|
2737,1359|2329,1763|1836,2254|1411,2688|1171,2923|1193,2904|1468,2627|1912,2179|2401,1697|2782,1311|
2947,1148|2843,1254|2504,1596|2026,2068|1559,2537|1233,2860|1155,2941|1338,2758|1729,2363|2219,1877|
2657,1438|2914,1184|2914,1183|2654,1442|2216,1883|1724,2368|1336,2765|1154,2947|1236,2860|1566,2528|
2033,2062|2507,1591|2847,1247|2945,1150|2779,1319|2397,1702|1907,2190|1460,2634|1190,2908|1173,2922|
1417,2679|1847,2250|2338,1755|2738,1356|2940,1153|2875,1222|2560,1535|2098,2005|1613,2477|1268,2832|
1149,2944|1295,2805|1665,2433|2154,1943|2608,1491|2893,1204|2931,1169|2706,1394|2282,1815|1792,2304|
1378,2716|1162,2930|1210,2886|1507,2591|1963,2131|2445,1650|2811,1284|2947,1149|2816,1279|2459,1642|
1978,2119|1517,2577|1217,2880|1163,2932|1369,2722|1781,2317|2271,1826|2696,1398|2927,1170|2900,1200|
2616,1480|2163,1929|1680,2417|1307,2790|1146,2951|1257,2836|1606,2487|2083,2013|2548,1548|2867,1230|
2941,1156|2751,1345|2346,1744|1858,2235|1427,2669|1177,2913|1188,2910|1451,2645|1894,2200|2386,1711|
2772,1325|2951,1150|2854,1244|2514,1576|2045,2049|1574,2520|1242,2852|1152,2947|1325,2767|1717,2382|
2203,1893|2645,1454|2908,1191|2921,1178|2667,1427|2234,1860|1747,2353|1348,2752|1155,2943|1233,2866|
1545,2547|2012,2082|2497,1602|2839,1260|2947,1145|2789,1306|2412,1684|1926,2168|1481,2622|1194,2899|
1168,2925|1400,2690|1830,2270|2324,1776|2728,1367|2936,1157|2881,1216|2577,1520|2113,1979|1631,2461|
1278,2819|1146,2948|1288,2810|1649,2444|2134,1963|2590,1501|2889,1212|2929,1165|2721,1378|2304,1795|
1811,2286|1389,2705|1168,2930|1203,2895|1492,2604|1948,2148|2429,1662|2801,1295|2947,1146|2826,1266|
2476,1620|1994,2102|1529,2566|1225,2873|1157,2938|1356,2742|1765,2334|2251,1844|2680,1413|2924,1174|
2905,1194|2629,1465|2185,1911|1699,2396|1316,2782|1150,2952|1251,2843|1589,2510|2065,2035|2534,1562|
2864,1237|2947,1151|2761,1335|2365,1729|1874,2219|1441,2659|1183,2914|1183,2915|1442,2659|1875,2220|
2367,1732|2761,1336|2944,1154|2860,1235|2536,1563|2068,2030|1589,2503|1254,2842|1149,2946|1310,2780|
1697,2399|2181,1914|2635,1466|2904,1189|2923,1171|2681,1412|2252,1842|1762,2335|1353,2737|1155,2939|
1223,2873|1532,2567|1997,2098|2475,1625|2826,1269|2950,1151|2801,1296|2430,1669|1948,2151|1493,2602|
1203,2893|1167,2932|1390,2708|1811,2287|2297,1793|2714,1382|2934,1165|2887,1211|2594,1508|2135,1960|
1654,2444|1284,2812|1149,2952|1278,2818|1637,2459|2118,1984|2578,1519|2880,1216|2942,1156|2733,1367|
2319,1774|1827,2268|1403,2693|1172,2927|1198,2899|1475,2621|1928,2165|2411,1682|2791,1305|2945,1148|
2835,1260|2488,1604|2016,2080|1547,2548|1233,2865|1153,2940|1346,2753|1742,2356|2233,1861|2667,1429|
2921,1177|2909,1186|2649,1450|2204,1894|1716,2380|1324,2770|1151,2942|1242,2853|1574,2522|2048,2052|
