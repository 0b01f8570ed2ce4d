t	v|0	294.4|125	872.4|250	977.7|375	585.8|500	-107.0|625	-732.2|750	-997.5|875	-749.3|1000	-105.2|
1125	604.0|1250	986.0|1375	854.6|1500	280.8|1625	-420.9|1750	-913.8|1875	-942.4|2000	-484.7|
2125	241.5|2250	838.1|2375	992.9|2500	633.3|2625	-47.8|2750	-692.9|2875	-993.3|3000	-784.4|
3125	-167.2|3250	553.7|3375	975.4|3500	880.1|3625	334.3|3750	-368.7|3875	-888.2|4000	-963.0|
4125	-531.3|4250	178.5|4375	803.7|4500	1001.1|4625	671.7|4750	6.4|4875	-653.6|5000	-983.8|
5125	-817.4|5250	-223.9|5375	505.0|5500	960.8|5625	910.6|5750	391.1|5875	-316.4|6000	-863.8|
6125	-975.3|6250	-584.8|6375	120.2|6500	768.3|6625	1002.6|6750	719.1|6875	65.8|7000	-609.1|
7125	-975.6|7250	-850.0|7375	-278.8|7500	448.1|7625	939.5|7750	930.1|7875	445.9|8000	-260.3|
8125	-828.3|8250	-982.7|8375	-629.3|8500	63.2|8625	729.0|8750	1005.1|8875	756.5|9000	128.4|
9125	-565.1|9250	-967.3|9375	-881.4|9500	-332.9|9625	398.3|9750	918.2|9875	954.8|10000	494.9|
10125	-206.2|10250	-800.3|10375	-990.6|10500	-674.2|10625	4.5|10750	689.0|10875	999.4|11000	794.2|
11125	181.2|11250	-511.9|11375	-947.0|11500	-903.7|11625	-387.8|11750	338.7|11875	889.7|12000	973.9|
12125	547.1|12250	-152.2|12375	-761.4|12500	-992.7|12625	-720.8|12750	-55.3|12875	637.9|13000	998.9|
13125	826.5|13250	236.2|13375	-467.0|13500	-930.7|13625	-925.7|13750	-444.2|13875	280.3|14000	868.2|
14125	988.0|14250	594.0|14375	-94.5|14500	-728.4|14625	-997.3|14750	-754.3|14875	-113.6|15000	590.5|
15125	986.9|15250	859.2|15375	292.9|15500	-411.7|15625	-904.5|15750	-948.2|15875	-493.2|16000	228.3|
16125	831.4|16250	994.6|16375	636.2|16500	-34.1|16625	-686.8|16750	-992.2|16875	-791.9|17000	-176.4|
17125	541.3|17250	973.1|17375	891.6|17500	347.8|17625	-359.0|17750	-886.5|17875	-966.8|18000	-541.4|
18125	167.0|18250	794.0|18375	1001.6|18500	683.9|18625	17.9|18750	-645.0|18875	-984.0|19000	-827.7|
19125	-231.1|19250	494.0|19375	957.9|19500	913.9|19625	401.8|19750	-307.3|19875	-856.2|20000	-975.2|
20125	-593.7|20250	110.7|20375	764.2|20500	1004.3|20625	725.0|20750	80.3|20875	-597.5|21000	-975.1|
21125	-857.9|21250	-287.8|21375	440.4|21500	938.1|21625	936.0|21750	455.6|21875	-249.6|22000	-825.8|
22125	-984.1|22250	-635.0|22375	46.0|22500	719.9|22625	1003.1|22750	761.0|22875	135.5|23000	-551.1|
23125	-961.5|23250	-887.3|23375	-348.5|23500	383.7|23625	913.9|23750	955.7|23875	502.4|24000	-191.9|
24125	-793.8|24250	-991.8|24375	-684.0|24500	-11.0|24625	675.8|24750	1001.3|24875	801.7|25000	190.5|
25125	-506.6|25250	-941.7|25375	-910.2|25500	-398.9|25625	331.3|25750	888.4|25875	973.8|26000	551.7|
26125	-141.9|26250	-754.5|26375	-993.0|26500	-723.2|26625	-72.3|26750	626.2|26875	992.9|27000	832.3|
27125	249.4|27250	-455.6|27375	-923.0|27500	-933.1|27625	-454.7|27750	273.8|27875	858.4|28000	985.1|
28125	603.9|28250	-78.1|28375	-720.4|28500	-994.2|28625	-765.2|28750	-131.9|28875	583.9|29000	985.8|
29125	867.8|29250	305.5|29375	-405.9|29500	-903.7|29625	-951.8|29750	-507.5|29875	212.2|30000	826.6|
30125	996.0|30250	651.7|30375	-23.6|30500	-681.0|30625	-988.2|30750	-796.8|30875	-186.6|31000	530.6|
31125	974.0|31250	891.7|31375	359.1|31500	-352.8|31625	-880.7|31750	-969.2|31875	-552.8|32000	158.1|
32125	788.7|32250	1000.2|32375	691.3|32500	33.7|32625	-637.4|32750	-985.0|32875	-832.7|33000	-243.0|
33125	481.6|33250	954.2|33375	917.2|33500	407.9|33625	-294.3|33750	-851.8|33875	-978.3|34000	-603.4|
34125	97.7|34250	749.6|34375	1008.4|34500	732.7|34625	91.5|34750	-588.1|34875	-970.3|35000	-862.2|
35125	-304.7|35250	427.0|35375	936.3|35500	942.8|35625	466.0|35750	-238.9|35875	-820.1|36000	-988.2|
36125	-649.5|36250	39.7|36375	710.8|36500	1008.4|36625	772.4|36750	151.3|36875	-541.5|37000	-960.9|
37125	-887.0|37250	-356.3|37375	375.8|37500	0|37625	0|37750	0|37875	0|38000	0|38125	0|38250	0|
38375	0|38500	0|38625	0|864000038750	0|864000038875	0|864000039000	0|864000039125	0|864000039250	0|
864000039375	0|864000039500	0|864000039625	0|864000039750	0|864000039875	0|864000040000	-126.8|
864000040125	-749.4|864000040250	-994.1|864000040375	-734.6|864000040500	-83.6|864000040625	619.0|
864000040750	992.0|864000040875	838.5|864000041000	260.3|864000041125	-442.6|864000041250	-917.8|
864000041375	-932.3|864000041500	-464.4|864000041625	262.1|864000041750	850.9|864000041875	989.9|
864000042000	611.7|864000042125	-71.2|864000042250	-709.8|864000042375	-996.2|864000042500	-769.8|
864000042625	-140.7|864000042750	570.6|864000042875	981.2|864000043000	873.0|864000043125	314.6|
864000043250	-390.4|864000043375	-897.6|864000043500	-950.9|864000043625	-517.6|864000043750	202.2|
864000043875	819.0|864000044000	1001.1|864000044125	657.5|864000044250	-11.2|864000044375	-671.6|
864000044500	-989.9|864000044625	-803.0|864000044750	-199.1|864000044875	526.9|864000045000	965.9|
864000045125	899.1|864000045250	367.1|864000045375	-336.8|864000045500	-872.2|864000045625	-964.7|
864000045750	-564.5|864000045875	143.3|864000046000	779.1|864000046125	1003.5|864000046250	701.9|
864000046375	46.2|864000046500	-622.9|864000046625	-979.1|864000046750	-839.1|864000046875	-254.9|
864000047000	471.1|864000047125	946.7|864000047250	927.8|864000047375	424.2|864000047500	-285.8|
864000047625	-843.1|864000047750	-979.6|864000047875	-610.2|864000048000	87.5|864000048125	737.0|
864000048250	1006.9|864000048375	743.8|864000048500	100.3|864000048625	-583.6|864000048750	-969.2|
864000048875	-868.1|864000049000	-312.0|864000049125	415.0|864000049250	927.1|864000049375	946.4|
864000049500	476.8|864000049625	-224.1|864000049750	-811.6|864000049875	-989.5|864000050000	-662.0|
864000050125	27.4|864000050250	701.2|864000050375	1004.1|864000050500	777.1|864000050625	160.7|
864000050750	-536.1|864000050875	-955.2|864000051000	-895.4|864000051125	-367.6|864000051250	364.8|
864000051375	903.2|864000051500	964.6|864000051625	527.4|864000051750	-175.4|864000051875	-778.5|
864000052000	-992.9|864000052125	-698.2|864000052250	-35.7|864000052375	659.0|864000052500	1000.2|
864000052625	811.8|864000052750	213.0|864000052875	-486.3|864000053000	-937.6|864000053125	-918.9|
864000053250	-420.9|864000053375	307.6|864000053500	874.5|864000053625	981.6|864000053750	576.0|
864000053875	-114.6|864000054000	-740.0|864000054125	-997.0|864000054250	-739.7|864000054375	-95.3|
864000054500	608.7|864000054625	990.4|864000054750	848.0|864000054875	271.8|864000055000	-433.4|
864000055125	-919.3|864000055250	-939.5|864000055375	-476.4|864000055500	245.8|864000055625	844.9|
864000055750	994.1|864000055875	620.4|864000056000	-60.5|864000056125	-698.9|864000056250	-989.2|
864000056375	-778.7|864000056500	-152.5|864000056625	563.0|864000056750	985.1|864000056875	878.1|
864000057000	329.1|864000057125	-379.7|864000057250	-897.3|864000057375	-959.4|864000057500	-528.2|
864000057625	191.4|864000057750	811.1|864000057875	1003.1|864000058000	665.4|864000058125	-0.4|
864000058250	-659.9|864000058375	-987.1|864000058500	-808.5|864000058625	-209.8|864000058750	515.1|
864000058875	966.5|864000059000	903.8|864000059125	382.6|864000059250	-327.8|864000059375	-866.8|
864000059500	-971.0|864000059625	-574.7|864000059750	130.8|864000059875	777.3|864000060000	1003.9|
864000060125	709.9|864000060250	59.8|864000060375	-615.0|864000060500	-976.8|864000060625	-842.5|
864000060750	-265.6|864000060875	463.3|864000061000	942.4|864000061125	933.0|864000061250	434.3|
864000061375	-276.0|864000061500	-838.9|864000061625	-984.8|864000061750	-621.6|864000061875	69.6|
864000062000	732.7|864000062125	1006.4|864000062250	749.1|864000062375	112.2|864000062500	-570.9|
864000062625	-967.3|864000062750	-874.4|864000062875	-324.2|864000063000	405.6|864000063125	925.0|
864000063250	946.8|864000063375	484.8|864000063500	-216.7|864000063625	-806.2|864000063750	-990.6|
864000063875	-667.1|864000064000	13.6|864000064125	695.1|864000064250	1003.3|864000064375	786.0|
864000064500	171.6|864000064625	-523.1|864000064750	-955.9|864000064875	-900.2|864000065000	-380.1|
864000065125	349.6|864000065250	899.2|864000065375	967.9|864000065500	534.7|864000065625	-165.1|
864000065750	-774.0|864000065875	-993.6|864000066000	-708.8|864000066125	-45.3|864000066250	648.6|
864000066375	997.1|864000066500	819.2|864000066625	225.2|864000066750	-473.5|864000066875	-936.2|
864000067000	-922.3|864000067125	-435.8|864000067250	290.7|864000067375	869.2|864000067500	978.6|
864000067625	587.3|864000067750	-105.9|864000067875	-733.3|864000068000	-994.9|864000068125	-750.0|
864000068250	-108.9|864000068375	597.6|864000068500	990.7|864000068625	856.1|864000068750	287.6|
864000068875	-425.1|864000069000	-911.6|864000069125	-943.7|864000069250	-483.7|864000069375	235.8|
864000069500	839.5|864000069625	995.0|864000069750	631.7|864000069875	-43.8|864000070000	-693.7|
864000070125	-988.7|864000070250	-786.9|864000070375	-160.7|864000070500	547.0|864000070625	976.4|
864000070750	882.0|864000070875	338.2|864000071000	-367.7|864000071125	-887.0|864000071250	-960.2|
864000071375	-532.5|864000071500	175.6|864000071625	802.0|864000071750	1003.8|864000071875	675.5|
864000072000	6.6|864000072125	-650.6|864000072250	-988.3|864000072375	-817.0|864000072500	-219.9|
864000072625	500.5|864000072750	963.0|864000072875	908.5|864000073000	394.0|864000073125	-314.9|
864000073250	-861.5|864000073375	-976.6|864000073500	-585.0|864000073625	115.1|864000073750	0|
864000073875	0|864000074000	0|864000074125	0|864000074250	0|864000074375	0|864000074500	0|
864000074625	0|864000074750	0|864000074875	0|864000075000	0|864000075125	0|864000075250	0|
864000075375	0|864000075500	0|864000075625	0|864000075750	0|864000075875	0|864000076000	1004.5|
864000076125	753.0|864000076250	127.9|864000076375	-562.7|864000076500	-969.1|864000076625	-878.9|
864000076750	-334.8|864000076875	393.8|864000077000	922.6|864000077125	955.5|864000077250	496.3|
864000077375	-206.9|
