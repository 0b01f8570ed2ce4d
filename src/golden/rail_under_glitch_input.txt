848|1417|3000|2047|2047|1942|1565|1033|413|-230|-802|-1236|-1499|-1536|
-1352|-980|-443|171|811|1386|1832|2047|2047|1964|1591|1067|441|-190|
-769|-1222|-1487|-1549|-1372|-1013|-485|134|772|1359|1811|2047|2047|1989|
1620|1101|488|-155|-745|-1189|-1470|-1553|-1391|-1032|-513|101|736|1320|
1788|2047|2047|1994|1647|1126|519|-121|-707|-1180|-1472|-1549|-1406|-1062|
-550|64|705|1299|1762|2047|2047|2021|1669|1167|560|-88|-675|-1154|
-1464|-1548|-1415|-1092|-580|24|666|1262|1747|2047|2047|2025|1700|1197|
595|-38|-642|-1131|-1449|-1553|-1433|-1106|-615|-12|626|1233|1716|2036|
2047|2040|1721|1231|631|-6|-610|-1111|-1430|-1549|-1450|-1131|-650|-52|
593|1200|1691|2027|2047|2047|1744|1270|667|33|-570|-1091|-1420|-1547|
-1459|-1160|-673|-88|545|1165|1661|2015|2047|2047|1774|1298|701|60|
-540|-1053|-1407|-1544|-1468|-1178|-722|-126|518|1131|1646|1986|2047|2047|
1802|1325|742|104|-508|-1031|-1384|-1548|-1479|-1205|-744|-164|471|1099|
1618|1978|2047|2047|1810|1360|782|144|-478|-1011|-1368|-1541|-1490|-1225|
-775|-200|435|1057|1587|1962|2047|2047|1830|1394|812|181|-437|-975|
-1359|-1538|-1499|-1252|-809|-234|400|1026|1565|1951|2047|2047|1855|1421|
851|216|-409|-955|-1340|-1533|-1512|-1266|-834|-271|372|980|1533|1923|
2047|2047|1866|1452|890|254|-371|-929|-1318|-1526|-1515|-1288|-863|-308|
327|953|1497|1912|2047|2047|1892|1480|926|293|-333|-884|-1306|-1529|
-1519|-1299|-891|-338|286|917|1481|1889|2047|2047|1924|1517|957|328|
-301|-865|-1278|-1515|-1533|-1318|-926|-376|251|883|1449|1871|2047|2047|
1927|1535|994|369|-264|-832|-1267|-1510|-1542|-1342|-950|-410|212|847|
1421|1853|2047|2047|1951|1571|1027|405|-233|-806|-1237|-1491|-1538|-1356|
-974|-444|180|807|1385|1834|2047|2047|1963|1591|1061|440|-188|-775|
-1222|-1481|-1538|-1373|-1009|-480|144|778|1362|1811|2047|2047|1984|1625|
1093|481|-156|-743|-1201|-1476|-1537|-1388|-1031|-521|108|739|1325|1784|
2047|2047|1998|1647|1132|520|-124|-704|-1180|-1476|-1548|-1408|-1063|-550|
63|697|1293|1772|2047|2047|2013|1671|1166|559|-84|-687|-1155|-1461|
-1547|-1422|-1083|-574|21|661|1256|1733|2044|2047|2024|1689|1193|596|
-50|-647|-1130|-1440|-1542|-1429|-1108|-615|-5|634|1228|1721|2040|2047|
2038|1716|1230|625|-5|-611|-1112|-1427|-1546|-1454|-1125|-645|-41|586|
1198|1696|2026|2047|2047|1739|1259|663|26|-582|-1080|-1417|-1549|-1461|
-1158|-676|-84|554|1162|1675|2009|2047|2047|1767|1300|701|69|-546|
-1063|-1401|-1551|-1464|-1182|-713|-122|515|1131|1641|1999|2047|2047|1780|
1332|742|96|-512|-1029|-1385|-1550|-1474|-1202|-734|-161|481|1094|1613|
1986|2047|2047|1816|1357|772|138|-481|-1007|-1371|-1541|-1491|-1223|-775|
-196|444|1065|1588|1959|2047|2047|1839|1383|813|178|-450|-979|-1354|
-1534|-1493|-1248|-811|-231|407|1027|1558|1951|2047|2047|1853|1421|854|
214|-417|-948|-1338|-1533|-1504|-1267|-835|-270|368|998|1534|1939|2047|
2047|1877|1457|886|253|-378|-919|-1316|-1526|-1514|-1286|-864|-310|332|
955|1503|1910|2047|2047|1899|1474|926|295|-341|-899|-1306|-1524|-1521|
-1306|-902|-339|284|925|1473|1891|2047|2047|1919|1512|960|330|-310|
-866|-1286|-1519|-1526|-1326|-925|-380|244|888|1454|1875|2047|2047|1932|
1541|994|371|-262|-829|-1266|-1503|-1531|-1347|-952|-416|214|852|1415|
1846|2047|2047|1955|1559|1032|413|-223|-805|-1243|-1499|-1534|-1353|-978|
-451|180|811|1391|1834|2047|2047|1964|1593|1070|440|-193|-768|-1218|
-1488|-1547|-1379|-1004|-478|149|773|1362|1815|2047|2047|1983|1616|1096|
482|-162|-740|-1203|-1482|-1543|-1392|-1030|-508|101|740|1330|1788|2047|
2047|2000|1643|1128|525|-125|-704|-1176|-1463|-1551|-1400|-1052|-548|63|
713|1296|1765|2047|2047|2013|1671|1171|554|-83|-673|-1160|-1453|-1542|
-1424|-1087|-585|19|668|1255|1746|2047|2047|2025|1688|1201|589|-49|
-646|-1130|-1447|-1550|-1435|-1107|-619|-11|622|1228|1728|2039|2047|2040|
1716|1224|627|-8|-613|-1108|-1436|-1554|-1440|-1131|-651|-57|587|1207|
1691|2026|2047|2047|1743|1257|662|33|-584|-1079|-1426|-1550|-1457|-1151|
-684|-83|556|1161|1672|2008|2047|2047|1756|1295|700|58|
