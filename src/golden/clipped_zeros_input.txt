2484|2954|3307|3507|3535|3383|3072|2640|2133|1622|1154|798|592|562|
705|1011|1441|1942|2461|2931|3291|3501|3535|3394|3098|2673|2167|1643|
1179|816|594|555|689|985|1409|1918|2434|2900|3269|3498|3546|3411|
3125|2695|2192|1683|1204|834|606|548|672|966|1391|1881|2408|2879|
3250|3487|3548|3422|3132|2725|2222|1710|1223|850|611|544|664|946|
1356|1850|2374|2846|3238|3479|3553|3440|3162|2752|2257|1733|1262|871|
623|544|659|927|1327|1826|2350|2827|3219|3466|3545|3452|3193|2778|
2287|1771|1281|891|637|544|638|905|1308|1795|2318|2795|3200|3455|
3548|3460|3197|2804|2313|1799|1306|906|645|546|636|883|1282|1765|
2279|2773|3175|3445|3547|3476|3219|2837|2349|1823|1327|931|647|552|
626|868|1251|1732|2253|2746|3155|3434|3551|3476|3240|2852|2375|1854|
1362|952|668|548|615|846|1228|1705|2224|2710|3132|3426|3545|3496|
3256|2880|2413|1891|1398|972|678|555|601|828|1199|1673|2194|2690|
3117|3409|3546|3485|3274|2908|2433|1924|1419|996|695|557|596|808|
1175|1642|2162|2662|3105|3391|3544|3502|3292|2936|2467|1946|1447|1013|
697|558|585|792|1153|1616|2129|2644|3073|3382|3537|3510|3301|2951|
2490|1989|1473|1035|717|565|582|785|1130|1592|2099|2609|3047|3369|
3526|3515|3322|2979|2530|2013|1507|1062|737|570|574|765|1102|1554|
2074|2588|3022|3362|3531|3520|3343|3007|2555|2041|1526|1082|752|574|
573|751|1075|1528|2040|2554|3003|3342|3523|3536|3348|3028|2592|2074|
1553|1106|759|574|566|738|1058|1502|2012|2522|2975|3323|3518|3532|
3369|3050|2605|2099|1589|1128|780|588|562|717|1029|1467|1979|2489|
2956|3303|3510|3537|3389|3072|2638|2135|1618|1161|796|588|556|705|
1012|1445|1941|2473|2937|3290|3498|3541|3401|3088|2668|2159|1649|1184|
818|591|560|694|988|1417|1922|2432|2905|3271|3499|3535|3418|3114|
2699|2189|1674|1202|835|599|554|675|972|1386|1888|2403|2886|3254|
3486|3553|3425|3142|2720|2226|1698|1230|847|608|544|670|948|1354|
1862|2371|2852|3238|3473|3541|3434|3164|2754|2250|1742|1255|871|623|
550|650|922|1330|1824|2346|2823|3224|0|0|0|0|0|0|
0|0|0|0|0|0|0|0|0|0|0|0|0|0|
3455|3203|2808|2315|1800|1308|909|642|548|632|891|1288|1758|2286|
2775|3182|3451|3551|3472|3216|2823|2353|1832|1331|933|657|539|626|
863|1258|1732|2251|2742|3157|3440|3544|3471|3247|2863|2379|1856|1357|
942|668|555|609|848|1226|1704|2225|2729|3135|3427|3549|3486|3256|
2876|2410|1886|1387|969|675|548|603|836|1201|1677|2187|2686|3123|
3410|3537|3495|3277|2900|2432|1920|1413|994|695|556|595|813|1174|
1645|2163|2664|3098|3408|3538|3505|3295|2934|2464|1947|1449|1015|707|
554|592|799|1151|1618|2140|2630|3075|3380|3531|3509|3311|2956|2490|
1974|1471|1035|715|556|589|776|1127|1585|2099|2609|3048|3373|3528|
3511|3333|2980|2527|2015|1503|1058|727|560|580|766|1106|1551|2062|
2576|3022|3356|3524|3529|3339|3002|2556|2042|1526|1084|755|566|570|
743|1073|1531|2042|2555|3005|3332|3522|3525|3352|3023|2585|2070|1566|
1106|756|580|570|733|1052|1507|2004|2522|2972|3320|3510|3537|3375|
3049|2605|2102|1589|1123|775|582|564|718|1036|1467|1969|2495|2952|
3308|3509|3539|3382|3079|2638|2135|1620|1157|798|583|555|711|1014|
1446|1950|2462|2928|3289|3507|3542|3406|3097|2674|2165|1642|1185|815|
602|555|689|990|1411|1913|2431|2904|3269|3495|3544|3420|3124|2694|
2197|1675|1204|831|603|552|672|970|1387|1883|2404|2883|3253|3489|
3547|3430|3134|2721|2226|1712|1229|852|608|548|672|946|1369|1854|
2374|2848|3240|3479|3555|3437|3158|2743|2254|1740|1257|873|626|549|
657|927|1328|1833|2347|2825|3220|3469|3552|3453|3167|2778|2291|1762|
1273|888|634|549|639|905|1308|1799|2324|2804|3197|3449|3552|3458|
3199|2799|2318|1789|1307|907|644|553|632|887|1284|1760|2284|2776|
3183|3444|3551|3470|3213|2823|2340|1827|1334|930|657|547|627|871|
1256|1738|2250|2750|3155|3431|3545|3478|3237|2853|2371|1857|
