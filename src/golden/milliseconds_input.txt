   296.4    -50.00|   870.3    -49.67|   981.0    -49.33|   583.9    -49.00|  -107.1    -48.67|
  -736.6    -48.33|  -995.0    -48.00|  -750.3    -47.67|  -105.1    -47.33|   601.0    -47.00|
   988.1    -46.67|   853.3    -46.33|   280.5    -46.00|  -424.1    -45.67|  -916.5    -45.33|
  -943.0    -45.00|  -486.0    -44.67|   238.8    -44.33|   833.3    -44.00|   991.4    -43.67|
   630.0    -43.33|   -52.6    -43.00|  -694.9    -42.67|  -991.7    -42.33|  -784.6    -42.00|
  -165.7    -41.67|   554.0    -41.33|   977.0    -41.00|   881.1    -40.67|   338.5    -40.33|
  -370.9    -40.00|  -889.0    -39.67|  -960.9    -39.33|  -533.8    -39.00|   180.0    -38.67|
   806.6    -38.33|  1001.5    -38.00|   672.7    -37.67|     9.1    -37.33|  -650.4    -37.00|
  -986.8    -36.67|  -818.5    -36.33|  -219.9    -36.00|   502.4    -35.67|   956.3    -35.33|
   909.9    -35.00|   391.4    -34.67|  -316.9    -34.33|  -863.4    -34.00|  -971.2    -33.67|
  -583.7    -33.33|   119.7    -33.00|   765.8    -32.67|  1005.6    -32.33|   713.9    -32.00|
    65.0    -31.67|  -604.1    -31.33|  -974.4    -31.00|  -848.8    -30.67|  -275.5    -30.33|
   451.3    -30.00|   938.2    -29.67|   935.5    -29.33|   446.1    -29.00|  -261.5    -28.67|
  -835.7    -28.33|  -981.3    -28.00|  -627.3    -27.67|    60.8    -27.33|   727.5    -27.00|
  1007.1    -26.67|   755.7    -26.33|   126.4    -26.00|  -561.6    -25.67|  -963.2    -25.33|
  -879.4    -25.00|  -337.2    -24.67|   394.1    -24.33|   925.0    -24.00|   954.1    -23.67|
   497.6    -23.33|  -204.6    -23.00|  -795.9    -22.67|  -989.4    -22.33|  -675.3    -22.00|
     2.4    -21.67|   681.0    -21.33|  1002.5    -21.00|   794.9    -20.67|   177.1    -20.33|
  -513.4    -20.00|  -947.4    -19.67|  -902.6    -19.33|  -391.1    -19.00|   339.3    -18.67|
   889.4    -18.33|   968.7    -18.00|   545.8    -17.67|  -146.4    -17.33|  -766.1    -17.00|
  -991.3    -16.67|  -715.2    -16.33|   -58.0    -16.00|   644.0    -15.67|   991.7    -15.33|
   827.7    -15.00|   238.1    -14.67|  -459.8    -14.33|  -926.8    -14.00|  -923.3    -13.67|
  -442.6    -13.33|   285.8    -13.00|   866.7    -12.67|   985.4    -12.33|   593.4    -12.00|
   -93.8    -11.67|  -726.9    -11.33|  -996.5    -11.00|  -751.6    -10.67|  -117.0    -10.33|
   588.5    -10.00|   987.4     -9.67|   859.6     -9.33|   293.7     -9.00|  -409.1     -8.67|
  -908.7     -8.33|  -947.5     -8.00|  -496.2     -7.67|   226.2     -7.33|   831.1     -7.00|
   995.2     -6.67|   644.8     -6.33|   -35.4     -6.00|  -687.5     -5.67|  -987.2     -5.33|
  -790.4     -5.00|  -173.1     -4.67|   544.7     -4.33|   975.3     -4.00|   890.0     -3.67|
   350.9     -3.33|  -358.0     -3.00|  -881.1     -2.67|  -964.0     -2.33|  -544.9     -2.00|
   166.4     -1.67|   798.9     -1.33|  1003.4     -1.00|   681.8     -0.67|    22.4     -0.33|
  -638.2      0.00|  -982.1      0.33|  -828.1      0.67|  -232.8      1.00|   493.4      1.33|
   957.0      1.67|   915.4      2.00|   404.2      2.33|  -305.4      2.67|  -858.1      3.00|
  -974.5      3.33|  -593.3      3.67|   109.1      4.00|   758.1      4.33|  1002.6      4.67|
   721.9      5.00|    78.0      5.33|  -600.8      5.67|  -980.0      6.00|  -854.7      6.33|
  -292.0      6.67|   437.8      7.00|   938.1      7.33|   932.9      7.67|   457.0      8.00|
  -252.6      8.33|  -824.2      8.67|  -986.3      9.00|  -638.6      9.33|    49.8      9.67|
   718.7     10.00|  1001.8     10.33|   760.8     10.67|   135.9     11.00|  -549.4     11.33|
  -962.7     11.67|  -884.0     12.00|  -345.4     12.33|   385.7     12.67|   915.8     13.00|
   954.4     13.33|   505.9     13.67|  -195.7     14.00|  -792.8     14.33|  -993.2     14.67|
  -684.5     15.00|   -11.8     15.33|   673.6     15.67|  1006.8     16.00|   803.8     16.33|
   192.8     16.67|  -502.3     17.00|  -947.3     17.33|  -915.4     17.67|  -403.9     18.00|
   329.3     18.33|   890.2     18.67|   973.7     19.00|   552.7     19.33|  -139.3     19.67|
  -758.3     20.00|  -997.0     20.33|  -724.7     20.67|   -69.9     21.00|   628.7     21.33|
   993.2     21.67|   832.7     22.00|   249.6     22.33|  -450.9     22.67|  -926.5     23.00|
  -927.5     23.33|  -456.8     23.67|   272.7     24.00|   855.5     24.33|   986.5     24.67|
   602.5     25.00|   -80.7     25.33|  -715.8     25.67|  -994.8     26.00|  -765.5     26.33|
  -128.5     26.67|   583.2     27.00|   983.1     27.33|   867.6     27.67|   307.9     28.00|
  -404.8     28.33|  -903.0     28.67|  -948.5     29.00|  -508.9     29.33|   214.7     29.67|
   824.6     30.00|   993.8     30.33|   650.5     30.67|   -24.0     31.00|  -678.3     31.33|
  -989.0     31.67|  -797.9     32.00|  -185.1     32.33|   534.1     32.67|   971.4     33.00|
   892.0     33.33|   358.4     33.67|  -348.8     34.00|  -883.7     34.33|  -961.8     34.67|
  -555.7     35.00|   153.8     35.33|   786.0     35.67|  1003.3     36.00|   691.4     36.33|
    31.9     36.67|  -635.2     37.00|  -984.5     37.33|  -834.0     37.67|  -244.6     38.00|
   480.2     38.33|   954.6     38.67|   919.3     39.00|   413.0     39.33|  -294.1     39.67|
  -847.5     40.00|  -976.9     40.33|  -602.2     40.67|    96.5     41.00|   749.6     41.33|
  1005.0     41.67|   733.9     42.00|    90.9     42.33|  -590.1     42.67|  -974.9     43.00|
  -865.9     43.33|  -300.6     43.67|   430.2     44.00|   933.4     44.33|   939.2     44.67|
   464.5     45.00|  -239.4     45.33|  -820.7     45.67|  -986.2     46.00|  -648.7     46.33|
    35.8     46.67|   707.7     47.00|  1006.5     47.33|   772.1     47.67|   145.9     48.00|
  -544.4     48.33|  -956.9     48.67|  -889.2     49.00|  -357.6     49.33|   376.6     49.67|
   908.1     50.00|   129.6   1050.00|  -553.6   1050.33|  -963.1   1050.67|  -882.3   1051.00|
  -341.4   1051.33|   387.0   1051.67|   913.4   1052.00|   955.6   1052.33|   504.3   1052.67|
  -201.5   1053.00|  -792.2   1053.33|  -990.7   1053.67|  -681.9   1054.00|    -4.8   1054.33|
   680.1   1054.67|  1000.5   1055.00|   793.6   1055.33|   189.3   1055.67|  -509.6   1056.00|
  -945.9   1056.33|  -912.0   1056.67|  -396.6   1057.00|   331.7   1057.33|   886.6   1057.67|
   972.1   1058.00|   551.4   1058.33|  -144.2   1058.67|  -761.5   1059.00|  -993.8   1059.33|
  -724.7   1059.67|   -63.6   1060.00|   634.7   1060.33|   998.8   1060.67|   833.8   1061.00|
   245.6   1061.33|  -456.9   1061.67|  -927.6   1062.00|  -932.9   1062.33|  -446.8   1062.67|
   277.5   1063.00|   859.5   1063.33|   983.7   1063.67|   601.6   1064.00|   -85.1   1064.33|
  -723.3   1064.67|  -992.6   1065.00|  -756.6   1065.33|  -123.8   1065.67|   587.1   1066.00|
   984.6   1066.33|   862.4   1066.67|   302.6   1067.00|  -400.0   1067.33|  -905.2   1067.67|
  -949.5   1068.00|  -499.8   1068.33|   218.1   1068.67|   829.0   1069.00|   997.5   1069.33|
   642.6   1069.67|   -30.9   1070.00|  -680.6   1070.33|  -988.7   1070.67|  -796.0   1071.00|
  -179.8   1071.33|   534.1   1071.67|   972.7   1072.00|   891.0   1072.33|   355.4   1072.67|
  -352.5   1073.00|  -882.2   1073.33|  -965.3   1073.67|  -553.5   1074.00|   160.7   1074.33|
   790.6   1074.67|  1001.5   1075.00|   688.6   1075.33|    27.4   1075.67|  -635.5   1076.00|
  -984.6   1076.33|  -828.5   1076.67|  -239.5   1077.00|   483.4   1077.33|   954.3   1077.67|
   916.2   1078.00|   408.0   1078.33|  -299.6   1078.67|  -848.7   1079.00|  -978.1   1079.33|
  -596.1   1079.67|   102.1   1080.00|   751.6   1080.33|  1001.0   1080.67|   730.9   1081.00|
    82.3   1081.33|  -591.4   1081.67|  -971.2   1082.00|  -860.0   1082.33|  -297.4   1082.67|
   431.8   1083.00|   934.8   1083.33|   939.7   1083.67|   460.0   1084.00|  -244.7   1084.33|
  -819.1   1084.67|  -987.5   1085.00|  -644.2   1085.33|    39.7   1085.67|   711.9   1086.00|
  1002.4   1086.33|   768.2   1086.67|   144.6   1087.00|  -545.4   1087.33|  -960.7   1087.67|
  -887.2   1088.00|  -353.5   1088.33|   378.4   1088.67|   911.1   1089.00|   960.7   1089.33|
   507.0   1089.67|  -190.6   1090.00|  -786.2   1090.33|  -992.2   1090.67|  -684.1   1091.00|
   -17.9   1091.33|   668.9   1091.67|  1004.1   1092.00|   806.1   1092.33|   203.8   1092.67|
  -496.4   1093.00|  -943.5   1093.33|  -911.6   1093.67|  -408.9   1094.00|   320.9   1094.33|
   882.6   1094.67|   975.2   1095.00|   562.4   1095.33|  -132.4   1095.67|  -750.9   1096.00|
  -995.4   1096.33|  -727.7   1096.67|   -82.1   1097.00|   623.9   1097.33|   994.1   1097.67|
   836.7   1098.00|   258.3   1098.33|  -446.6   1098.67|  -920.9   1099.00|  -932.6   1099.33|
  -459.1   1099.67|   264.4   1100.00|   851.6   1100.33|   987.9   1100.67|   607.4   1101.00|
   -73.9   1101.33|  -713.8   1101.67|  -987.5   1102.00|  -771.0   1102.33|  -133.4   1102.67|
   575.5   1103.00|   982.4   1103.33|   871.5   1103.67|   311.8   1104.00|  -397.6   1104.33|
  -899.8   1104.67|  -953.1   1105.00|  -515.7   1105.33|   207.2   1105.67|   818.6   1106.00|
   996.1   1106.33|   654.6   1106.67|   -16.5   1107.00|  -672.5   1107.33|  -985.0   1107.67|
  -802.8   1108.00|  -195.3   1108.33|   526.9   1108.67|   968.3   1109.00|   893.4   1109.33|
   363.2   1109.67|  -344.8   1110.00|  -870.8   1110.33|  -968.0   1110.67|  -561.7   1111.00|
   147.1   1111.33|   786.6   1111.67|  1003.4   1112.00|   700.1   1112.33|    41.9   1112.67|
  -625.5   1113.00|  -981.8   1113.33|  -835.9   1113.67|  -252.6   1114.00|   474.4   1114.33|
   947.5   1114.67|   921.6   1115.00|   417.7   1115.33|  -289.1   1115.67|  -843.8   1116.00|
  -978.9   1116.33|  -606.3   1116.67|    90.8   1117.00|   747.8   1117.33|  1007.7   1117.67|
   736.6   1118.00|    99.4   1118.33|  -584.0   1118.67|  -971.7   1119.00|  -864.3   1119.33|
  -304.3   1119.67|   419.4   1120.00|   933.1   1120.33|   946.1   1120.67|   469.9   1121.00|
  -232.1   1121.33|  -814.0   1121.67|  -987.0   1122.00|  -654.7   1122.33|    27.3   1122.67|
   704.7   1123.00|  1006.2   1123.33|   777.7   1123.67|   156.2   1124.00|  -534.1   1124.33|
  -958.5   1124.67|  -893.8   1125.00|  -363.4   1125.33|   368.3   1125.67|   905.7   1126.00|
   964.1   1126.33|   522.2   1126.67|  -172.5   1127.00|  -784.8   1127.33|  -992.8   1127.67|
  -692.2   1128.00|   -29.2   1128.33|   657.3   1128.67|  1000.2   1129.00|   809.4   1129.33|
   210.4   1129.67|  -486.8   1130.00|  -936.0   1130.33|  -916.8   1130.67|  -417.0   1131.00|
   312.2   1131.33|   878.2   1131.67|   976.8   1132.00|   570.6   1132.33|  -119.2   1132.67|
  -744.4   1133.00|  -995.8   1133.33|  -738.2   1133.67|   -91.7   1134.00|   612.7   1134.33|
   991.6   1134.67|   844.6   1135.00|   267.8   1135.33|  -433.9   1135.67|  -918.4   1136.00|
  -938.5   1136.33|  -473.3   1136.67|   250.9   1137.00|   847.9   1137.33|   988.8   1137.67|
   618.5   1138.00|   -64.8   1138.33|  -704.5   1138.67|  -993.0   1139.00|  -773.5   1139.33|
  -148.5   1139.67|   565.6   1140.00|   980.7   1140.33|   875.8   1140.67|   326.2   1141.00|
  -385.0   1141.33|  -896.6   1141.67|  -956.6   1142.00|  -521.1   1142.33|   195.3   1142.67|
   814.9   1143.00|   996.4   1143.33|   667.4   1143.67|    -1.8   1144.00|  -663.3   1144.33|
  -990.2   1144.67|  -810.3   1145.00|  -205.2   1145.33|   511.7   1145.67|   965.2   1146.00|
   900.2   1146.33|   378.1   1146.67|  -328.5   1147.00|  -867.2   1147.33|  -973.2   1147.67|
  -568.4   1148.00|   137.9   1148.33|   776.3   1148.67|  1005.1   1149.00|   708.3   1149.33|
    51.5   1149.67|  -619.6   1150.00|
