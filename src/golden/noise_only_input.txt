0.2709|0.0611|0.2375|0.1612|0.1121|0.2535|0.1742|0.3020|0.3498|0.1309|0.2571|0.3428|0.1558|0.1382|
0.1706|0.2441|0.0437|0.2485|0.1491|0.2697|0.2092|0.4705|0.2001|0.3081|0.2138|0.3154|0.2388|0.0021|
-0.0018|0.0889|0.1632|0.3483|0.1475|0.2572|0.1459|0.2411|0.1583|0.1575|0.1591|0.0424|0.2967|0.2130|
0.1166|0.0825|0.1874|0.1883|0.1986|0.1457|0.3658|0.2187|0.1399|0.2266|0.2619|0.2757|0.1861|0.1780|
0.0909|0.1875|0.2731|0.1242|0.2688|0.3149|0.2378|0.2242|0.3026|0.1224|0.1586|0.2554|0.2641|0.2813|
-0.0107|0.3151|0.1025|0.2180|0.1157|0.2010|0.1004|0.1988|0.2281|0.2924|0.2067|0.1581|0.0202|0.0585|
0.1060|0.1421|0.3086|0.0815|0.1977|0.2038|0.2937|0.1442|0.1955|0.2097|0.2318|0.3596|0.1536|0.1648|
0.2089|0.0248|0.3161|0.2755|0.1506|0.2844|0.1708|0.3204|0.4148|0.3351|0.3771|0.4361|0.3013|0.2168|
0.1562|0.5037|-0.0249|0.5372|0.1654|0.2351|0.1735|0.2253|0.1405|0.2046|0.2104|0.2548|0.0607|0.4799|
0.0623|0.1681|0.2507|0.1069|0.1909|0.1857|0.0129|0.1689|0.1683|0.2392|0.3524|0.1129|0.1795|0.2453|
0.1156|0.2773|0.1853|0.3957|0.0316|0.1306|-0.0331|0.1631|0.1226|0.1112|0.0037|0.2163|0.1086|0.1116|
0.3031|0.3787|0.0636|-0.0549|0.1438|0.2373|0.2849|0.2296|0.1244|0.1999|0.1895|0.1359|0.2502|0.1718|
0.2208|0.2459|0.2495|-0.0003|0.1729|0.1309|0.2808|0.0681|0.1955|0.4153|0.2060|0.1209|0.1869|0.1971|
0.2316|0.2259|0.2451|0.1001|0.0212|0.0672|0.1875|0.2534|0.1798|0.4334|0.1867|0.2268|0.2887|0.2413|
0.2546|0.1539|0.2161|0.1067|0.3352|0.1806|0.2067|0.2887|0.1008|0.1797|-0.0386|0.2743|0.2916|0.2220|
0.1938|-0.0150|0.2689|0.1307|0.0662|0.3621|-0.0237|0.0866|0.3245|0.3195|0.1571|-0.1188|0.1997|
0.3355|0.2652|0.1112|0.3079|0.3069|0.2305|0.2519|0.3121|0.1958|0.4316|0.1417|0.2443|0.2580|0.2047|
0.1380|0.2354|0.2265|0.3462|0.0465|0.2676|0.1284|0.2094|0.3230|0.2674|0.2137|0.4592|0.0439|0.1500|
0.2511|0.0339|0.0588|0.0876|0.1496|0.1196|0.0634|0.1750|0.2862|0.0888|0.2167|0.2653|0.1960|0.3256|
0.2182|0.4368|0.1615|0.4152|0.4810|0.2654|0.1569|0.2026|0.2664|0.0733|0.2128|0.2286|0.3139|0.1430|
0.1900|0.1702|0.1582|0.1368|0.2164|0.2812|0.3021|0.2435|0.0862|0.2423|0.2467|0.2866|0.1050|0.1835|
0.2975|0.2808|0.3039|0.3747|0.2077|0.2304|0.2881|0.2343|0.1924|0.1231|0.3175|0.0724|0.0620|0.2440|
0.0988|0.2130|0.1273|0.2439|0.0165|0.3705|0.2163|0.1698|0.2403|0.2486|0.2622|0.2754|0.0164|0.1360|
0.1317|0.1895|0.2678|0.2986|0.2502|0.0917|0.0538|0.2071|-0.0059|0.0508|0.1292|0.0961|0.0983|0.2067|
0.1552|0.2680|0.2149|0.1121|0.2634|0.3328|0.2619|0.1357|0.1341|0.2616|0.1508|0.0569|0.4444|0.1992|
0.2667|0.2907|0.2331|0.1190|0.1496|0.0675|0.1444|-0.1124|0.0859|0.1994|0.1605|0.3346|0.1162|0.2235|
0.0039|0.2434|0.1404|0.0807|0.2846|0.0306|0.1781|0.0581|0.2615|0.1369|0.2654|0.1284|0.1180|0.1290|
0.2803|0.1335|0.2596|0.1064|0.2884|0.2619|0.2742|0.1463|0.1209|0.2209|0.1205|0.0933|0.2272|0.1426|
0.3027|0.3860|0.0662|0.3345|0.3198|0.1193|0.1142|0.2220|0.2759|0.1495|0.2197|0.3473|0.0499|0.2392|
0.1939|0.3375|0.4204|0.1311|0.1639|0.1793|0.0674|0.1677|-0.0037|0.2062|0.2814|0.0648|-0.0188|0.0659|
0.1710|0.1787|0.2008|0.2970|0.1239|0.2137|0.2403|0.0290|0.2677|0.2910|0.0418|0.3424|0.1625|0.1895|
0.2660|0.0970|0.1513|0.2529|0.4400|0.2599|0.2262|0.2410|0.3127|0.1868|0.1311|0.2383|0.3546|0.2951|
0.1354|0.3120|0.1246|0.1214|0.2093|0.2100|0.2960|0.3281|0.1262|0.2004|-0.0077|0.2502|0.1280|0.2085|
0.2189|0.1704|0.1492|0.2362|0.0142|0.3013|0.3598|0.1509|0.3102|0.2162|0.1771|0.2115|0.2760|0.3087|
0.0158|0.1532|0.2149|0.2383|0.1252|0.0016|0.0380|0.2126|0.0590|0.1071|0.1232|0.0945|0.1757|0.1489|
-0.0180|0.2716|0.2126|0.0971|0.0377|0.1054|0.1548|0.2116|0.3420|0.2713|0.2241|0.2508|0.0881|0.1503|
0.1630|0.3691|0.2804|0.2850|0.2847|0.1125|0.1452|0.1333|0.3118|0.1591|0.1794|0.1166|0.3307|0.1348|
0.1540|0.0953|0.1816|0.2502|0.2276|0.2338|0.0575|0.1710|0.2975|0.2066|0.2328|0.1852|0.2923|0.1635|
0.2263|0.2271|0.0946|0.3450|0.2127|0.3163|0.2957|0.0846|0.2410|0.0754|0.3529|0.1860|0.2482|0.0527|
0.1521|0.2157|0.3211|0.1910|0.1515|0.2510|0.1256|0.1175|0.1991|0.2296|0.0660|0.1226|0.2481|0.2136|
0.1139|0.2028|0.2257|0.3387|0.0547|0.2985|-0.0860|0.0051|0.2923|0.1450|0.1450|0.1460|0.2702|0.1645|
0.2714|0.0691|0.3942|0.3046|0.2368|0.2138|0.0233|0.3800|0.2402|0.1423|0.3309|0.0421|0.0990|0.3448|
0.1159|0.2474|0.2690|0.1896|0.2431|0.1999|0.2689|0.3368|0.1795|0.3783|0.0223|0.3031|0.0743|0.1463|
0.2693|0.0326|0.2987|0.1629|0.3135|0.2096|0.1589|0.1869|0.1811|0.1955|0.3491|0.0851|-0.0388|0.0843|
0.0283|0.2196|0.1307|0.2255|0.1956|0.1947|0.0976|0.2074|0.2884|0.1762|-0.0169|-0.0012|0.2360|0.1042|
0.3737|0.3425|0.1427|0.1464|0.2604|0.3196|0.3381|0.2310|0.1364|0.3343|0.3731|0.2554|0.0943|0.3786|
0.2203|0.1998|0.3194|0.2772|0.3799|0.1854|0.1876|0.1660|0.1362|0.2097|0.1233|0.0594|0.1661|0.1687|
0.2396|0.1740|0.2253|0.2378|0.1232|0.3131|0.2056|0.0637|0.2574|0.1662|0.2096|0.4702|0.2050|0.1153|
0.1484|0.2259|0.3552|0.2538|0.0748|0.2229|0.2825|0.2616|0.1205|0.1902|0.1844|0.0243|0.0965|0.3250|
0.0549|0.1352|0.2634|0.0968|0.2057|0.1291|0.1281|0.4389|0.0761|0.0593|0.2549|0.4038|0.0451|0.1160|
0.2254|
