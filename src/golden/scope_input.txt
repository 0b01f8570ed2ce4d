# bench 2|"Time (s)",CH1,"CH2, mV",Note|0.000000,14.3, 296.5,|0.000125,38.2, 869.6,|
0.000250,-44.8, 981.5,|0.000375,-5.1, 583.9,|0.000500,50.7, -104.6,|
0.000625,-27.7, -733.6,"gain ""low"", ok"|0.000750,-31.2, -992.7,|0.000875,50.4, -746.5,|
0.001000,-12.2, -107.6,|0.001125,-44.6, 601.5,|0.001250,41.1, 989.1,|0.001375,13.7, 852.1,|
0.001500,-48.9, 282.9,|0.001625,22.3, -419.8,|0.001750,33.1, -910.8,|0.001875,-48.1, -944.8,|
0.002000,1.5, -484.5,|0.002125,46.7, 238.6,|0.002250,-36.4, 836.9,|0.002375,-20.6, 995.4,|
0.002500,48.7, 630.0,|0.002625,-16.8, -50.9,|0.002750,-37.2, -691.6,|0.002875,41.4, -992.5,|
0.003000,3.3, -786.4,|0.003125,-46.8, -162.9,|0.003250,28.7, 555.2,|0.003375,25.5, 978.6,|
0.003500,-46.2, 883.7,|0.003625,11.9, 334.5,|0.003750,41.8, -372.1,|0.003875,-42.2, -891.5,|
0.004000,-12.4, -961.1,|0.004125,51.9, -538.9,|0.004250,-28.9, 180.3,|0.004375,-27.5, 805.5,|
0.004500,44.9, 995.6,|0.004625,-5.0, 672.4,|0.004750,-46.6, 11.5,|0.004875,40.7, -651.9,|
0.005000,16.1, -985.2,|0.005125,-46.5, -818.0,|0.005250,21.8, -219.8,|0.005375,31.2, 505.3,|
0.005500,-43.8, 961.8,|0.005625,-4.9, 908.4,|0.005750,48.4, 387.4,|0.005875,-33.7, -315.1,|
0.006000,-25.0, -858.7,|0.006125,51.3, -973.8,|0.006250,-14.1, -582.1,|0.006375,-39.1, 123.2,|
0.006500,42.6, 766.3,|0.006625,8.7, 1005.0,|0.006750,-50.3, 717.9,|0.006875,32.0, 66.1,|
0.007000,24.1, -608.3,|0.007125,-48.9, -977.5,|0.007250,11.4, -852.9,|0.007375,44.9, -280.7,|
0.007500,-41.1, 451.4,|0.007625,-11.3, 943.2,|0.007750,50.6, 933.5,|0.007875,-23.0, 444.9,|
0.008000,-33.2, -261.9,|0.008125,49.0, -831.9,|0.008250,-1.1, -982.5,|0.008375,-41.6, -629.3,|
0.008500,35.5, 61.0,|0.008625,18.5, 729.1,|0.008750,-50.4, 1006.4,|0.008875,21.5, 750.7,|
0.009000,34.3, 124.8,|0.009125,-43.6, -561.3,|0.009250,-5.1, -963.3,|0.009375,48.3, -880.6,|
0.009500,-26.1, -333.6,|0.009625,-26.3, 395.8,|0.009750,49.4, 918.7,|0.009875,-17.3, 952.6,|
0.010000,-39.1, 492.7,|0.010125,42.2, -204.9,|0.010250,11.4, -796.2,|0.010375,-52.5, -991.2,|
0.010500,25.7, -672.9,|0.010625,31.7, -3.1,|0.010750,-45.6, 681.8,|0.010875,6.7, 999.9,|
0.011000,44.3, 795.5,|0.011125,-37.9, 181.6,|0.011250,-15.0, -513.5,|0.011375,50.0, -945.9,|
0.011500,-18.4, -905.7,|0.011625,-29.7, -391.6,|0.011750,48.5, 340.0,|0.011875,0.7, 894.4,|
0.012000,-46.4, 971.9,|0.012125,31.0, 541.7,|0.012250,22.7, -152.3,|0.012375,-51.6, -766.8,|
0.012500,17.3, -992.5,||0.012625,41.6, -717.9,|0.012750,-43.0, -59.3,|0.012875,-5.8, 642.9,|
0.013000,46.9, 999.7,|0.013125,-26.5, 827.5,|0.013250,-31.8, 240.5,|0.013375,49.2, -465.2,|
0.013500,-8.0, -929.5,|0.013625,-39.8, -929.7,|0.013750,42.8, -439.9,|0.013875,15.6, 283.5,|
0.014000,-51.0, 866.1,|0.014125,23.9, 984.7,|0.014250,34.8, 592.2,|0.014375,-51.4, -94.3,|
0.014500,-1.5, -724.4,|0.014625,46.0, -995.4,|0.014750,-35.6, -753.7,|0.014875,-19.4, -113.5,|
0.015000,50.2, 594.7,|0.015125,-14.7, 990.1,|0.015250,-38.7, 861.5,|0.015375,41.7, 291.2,|
0.015500,-0.4, -410.5,|0.015625,-50.2, -908.5,|0.015750,31.3, -947.0,|0.015875,23.0, -494.3,|
0.016000,-45.5, 226.3,|0.016125,12.7, 834.0,|0.016250,40.2, 992.3,|0.016375,-42.5, 640.9,|
0.016500,-13.8, -37.4,|0.016625,51.4, -684.2,|0.016750,-25.9, -989.3,|0.016875,-30.1, -794.4,|
0.017000,45.6, -176.0,|0.017125,-3.9, 542.2,|0.017250,-46.1, 972.2,|0.017375,35.5, 888.5,|
0.017500,13.3, 348.9,|0.017625,-54.4, -359.3,|0.017750,19.5, -887.6,|0.017875,35.8, -963.6,|
0.018000,-50.2, -546.7,|0.018125,-0.4, 166.9,|0.018250,48.2, 798.5,|0.018375,-32.0, 1002.5,|
0.018500,-19.8, 684.0,|0.018625,51.1, 17.1,|0.018750,-13.0, -640.7,|0.018875,-39.9, -985.4,|
0.019000,47.8, -829.5,|0.019125,7.5, -227.8,|0.019250,-50.4, 493.5,|0.019375,32.9, 956.8,|
0.019500,28.0, 916.5,|0.019625,-50.4, 401.7,|0.019750,9.1, -304.4,|0.019875,42.3, -856.4,|
0.020000,-41.6, -976.6,|0.020125,-11.8, -592.9,|0.020250,48.2, 107.2,|0.020375,-17.9, 761.5,|
0.020500,-31.6, 1000.1,|0.020625,49.0, 725.3,|0.020750,0.7, 79.6,|0.020875,-45.8, -597.7,|
0.021000,32.5, -972.6,|0.021125,19.2, -858.4,|0.021250,-47.0, -286.1,|0.021375,15.0, 437.9,|
0.021500,37.1, 937.5,|0.021625,-45.2, 935.6,|0.021750,0.1, 456.4,|0.021875,45.4, -253.8,|
0.022000,-27.6, -823.5,|0.022125,-21.6, -983.7,|0.022250,48.2, -638.6,|0.022375,-16.1, 48.1,|
0.022500,-41.3, 719.8,|0.022625,40.9, 1005.1,|0.022750,10.6, 764.4,|0.022875,-47.8, 136.4,|
0.023000,25.8, -550.6,|0.023125,29.6, -963.3,|0.023250,-49.0, -885.0,|0.023375,5.2, -345.4,|
0.023500,44.0, 385.2,|0.023625,-37.9, 911.3,|0.023750,-15.8, 959.4,|0.023875,51.1, 505.0,|
0.024000,-19.6, -197.2,|0.024125,-39.0, -792.1,|0.024250,44.9, -990.0,|0.024375,-1.8, -688.2,|
0.024500,-48.9, -6.7,|0.024625,33.3, 673.0,|0.024750,19.9, 1002.9,|0.024875,-48.5, 800.8,|
0.025000,17.7, 194.2,|0.025125,38.6, -502.5,|0.025250,-39.7, -943.5,|0.025375,-5.3, -912.2,|
0.025500,48.4, -398.9,|0.025625,-29.1, 331.2,|0.025750,-26.7, 889.2,|0.025875,49.0, 978.8,|
0.026000,-6.3, 554.3,|0.026125,-42.7, -133.6,|0.026250,39.8, -754.6,|0.026375,14.6, -994.3,|
0.026500,-51.8, -723.9,|0.026625,24.4, -66.9,|0.026750,33.5, 630.3,|0.026875,-45.1, 996.0,|
0.027000,2.6, 834.7,|0.027125,44.9, 250.5,|0.027250,-37.6, -454.9,|0.027375,-19.5, -929.0,|
0.027500,49.4, -935.9,|0.027625,-19.0, -452.5,|0.027750,-36.2, 272.0,|0.027875,45.0, 854.9,|
0.028000,7.2, 987.9,|0.028125,-45.6, 600.5,|0.028250,31.3, -85.4,|0.028375,25.8, -716.2,|
0.028500,-52.9, -993.9,|0.028625,12.9, -766.6,|0.028750,36.9, -130.3,|0.028875,-42.6, 579.9,|
0.029000,-10.4, 985.0,|0.029125,50.6, 867.3,|0.029250,-22.9, 307.0,|0.029375,-33.1, -403.0,|
0.029500,46.6, -905.8,|0.029625,-5.9, -950.5,|0.029750,-43.4, -508.4,|0.029875,36.0, 214.3,|
0.030000,15.2, 824.4,|0.030125,-49.8, 995.0,|0.030250,22.2, 648.6,|0.030375,34.1, -25.8,|
0.030500,-46.1, -682.8,|0.030625,-3.0, -989.8,|0.030750,43.7, -798.8,|0.030875,-33.0, -189.4,|
0.031000,-22.9, 532.4,|0.031125,51.1, 971.8,|0.031250,-14.8, 892.6,|0.031375,-39.6, 359.1,|
0.031500,45.4, -348.5,|0.031625,5.1, -881.0,|0.031750,-49.3, -967.4,|0.031875,26.9, -555.2,|
0.032000,25.9, 156.0,|0.032125,-47.5, 788.7,|0.032250,13.2, 1002.2,|0.032375,44.6, 691.6,|
0.032500,-37.3, 28.3,|0.032625,-15.1, -633.9,|0.032750,51.1, -978.1,|0.032875,-22.6, -830.0,|
0.033000,-31.3, -242.5,|0.033125,48.8, 481.1,|0.033250,-1.7, 951.1,|0.033375,-43.3, 917.6,|
0.033500,36.9, 417.0,|0.033625,18.1, -294.9,|0.033750,-47.4, -849.9,|0.033875,16.2, -977.5,|
0.034000,37.7, -601.3,|0.034125,-46.0, 100.3,|0.034250,-0.9, 751.2,|0.034375,48.3, 1004.8,|
0.034500,-28.2, 731.2,|0.034625,-23.9, 89.5,|0.034750,48.5, -587.9,|0.034875,-9.1, -972.3,|
0.035000,-42.5, -861.3,|0.035125,42.2, -300.6,|0.035250,12.7, 430.5,|0.035375,-50.2, 937.2,|
0.035500,26.4, 943.5,|0.035625,28.2, 464.8,|0.035750,-51.3, -236.2,|0.035875,8.1, -821.3,|
0.036000,41.0, -990.1,|0.036125,-35.3, -649.2,|0.036250,-16.7, 36.8,|0.036375,49.9, 708.0,|
0.036500,-20.5, 1002.1,|0.036625,-35.3, 772.0,|0.036750,47.6, 147.2,|0.036875,-1.4, -542.1,|
0.037000,-47.8, -955.5,|0.037125,35.6, -890.6,|0.037250,20.5, -358.4,|0.037375,-51.4, 372.8,|
0.037625,39.2, 962.0,|0.037750,-41.8, 519.8,|0.037875,-8.8, -183.8,|0.038000,54.3, -788.8,|
0.038125,-29.6, -992.0,|0.038250,-27.6, -690.8,|0.038375,48.9, -21.2,|0.038500,-8.7, 668.2,|
0.038625,-46.6, 999.0,|0.038750,40.5, 805.6,|0.038875,10.6, 205.6,|0.039000,-50.8, -492.3,|
0.039125,25.1, -941.1,|0.039250,33.0, -914.9,|0.039375,-49.7, -411.4,|0.039500,3.1, 316.4,|
0.039625,45.2, 883.0,|0.039750,-37.3, 978.0,|0.039875,-15.8, 563.5,|0.040000,50.6, -127.5,|
0.040125,-14.6, -748.1,|0.040250,-35.5, -995.8,|0.040375,45.4, -732.4,|0.040500,-0.0, -78.3,|
0.040625,-46.0, 617.2,|0.040750,33.2, 992.8,|0.040875,25.1, 841.9,|0.041000,-52.1, 260.1,|
0.041125,14.7, -444.3,|0.041250,38.5, -924.5,|0.041375,-43.8, -935.3,|0.041500,-7.1, -463.4,|
0.041625,49.9, 264.9,|0.041750,-27.0, 849.9,|0.041875,-29.4, 990.2,|0.042000,46.7, 609.4,|
0.042125,-5.2, -69.6,|0.042250,-46.9, -710.3,|0.042375,37.4, -992.3,|0.042500,15.4, -770.8,|
0.042625,-50.4, -138.0,|0.042750,23.6, 572.0,|0.042875,36.0, 980.4,|0.043000,-45.6, 873.4,|
0.043125,2.0, 315.1,|0.043250,46.5, -390.9,|0.043375,-36.3, -898.7,|0.043500,-23.8, -953.2,|
0.043625,47.9, -519.5,|0.043750,-14.7, 203.0,|0.043875,-40.4, 819.8,|0.044000,43.4, 996.9,|
0.044125,7.5, 653.8,|0.044250,-49.9, -12.8,|0.044375,30.8, -669.1,|0.044500,27.5, -990.0,|
0.044625,-48.0, -802.9,|0.044750,7.2, -193.8,|0.044875,41.1, 522.6,|0.045000,-39.2, 969.4,|
0.045125,-16.0, 895.5,|0.045250,51.1, 371.9,|0.045375,-22.0, -332.8,|0.045500,-32.5, -872.2,|
0.045625,49.7, -967.9,|0.045750,0.7, -567.3,|0.045875,-46.4, 136.9,|0.046000,38.0, 781.1,|
0.046125,20.4, 1008.0,|0.046250,-49.7, 699.5,|0.046375,16.8, 43.1,|0.046500,35.3, -624.1,|
0.046625,-44.4, -980.7,|0.046750,-4.5, -837.1,|0.046875,48.8, -256.4,|0.047000,-29.7, 470.4,|
0.047125,-27.5, 952.2,|0.047250,50.8, 922.5,|0.047375,-9.7, 424.2,|0.047500,-44.3, -280.5,|
0.047625,43.0, -842.1,|0.047750,10.0, -980.4,|0.047875,-52.2, -610.2,|0.048000,26.5, 84.1,|
0.048125,30.2, 743.1,|0.048250,-46.4, 1005.0,|0.048375,5.3, 736.5,|0.048500,43.1, 103.5,|
0.048625,-34.9, -580.6,|0.048750,-16.8, -966.6,|0.048875,49.5, -867.3,|0.049000,-17.2, -312.7,|
0.049125,-32.7, 415.7,|0.049250,47.1, 927.8,|0.049375,0.6, 948.3,|0.049500,-42.0, 474.0,|
0.049625,32.9, -227.4,|0.049750,19.3, -811.2,|0.049875,-48.4, -988.8,|0.050000,15.8, -660.4,|
0.050125,40.2, 22.2,|0.050250,-44.4, 700.3,|0.050375,-8.2, 1006.1,|0.050500,48.8, 778.2,|
0.050625,-27.4, 162.4,|0.050750,-27.9, -531.8,|0.050875,51.9, -954.9,|0.051000,-11.4, -890.6,|
0.051125,-38.4, -372.2,|0.051250,40.4, 363.0,|0.051375,14.6, 904.7,|0.051500,-50.0, 962.3,|
0.051625,23.9, 527.8,|0.051750,29.8, -174.4,|0.051875,-46.9, -781.8,|0.052000,1.7, -993.9,|
0.052125,46.3, -701.5,|0.052250,-37.3, -34.9,|0.052375,-19.7, 656.1,|0.052500,50.3, 1001.0,|
0.052625,-15.3, 818.1,|0.052750,-38.9, 215.1,|0.052875,40.5, -479.6,|0.053000,2.1, -938.0,|
0.053125,-46.7, -922.0,|0.053250,32.6, -422.4,|0.053375,20.6, 306.5,|0.053500,-46.7, 871.9,|
0.053625,13.3, 979.9,|0.053750,41.5, 575.2,|0.053875,-38.7, -116.0,|0.054000,-8.7, -741.8,|
0.054125,50.8, -996.1,|0.054250,-26.2, -737.0,|0.054375,-29.5, -93.6,|0.054500,46.4, 609.5,|
0.054625,-5.4, 992.9,|0.054750,-43.5, 848.7,|0.054875,38.4, 274.6,|0.055000,14.9, -433.8,|
0.055125,-47.9, -917.2,|0.055250,20.2, -941.0,|0.055375,33.8, -473.6,|0.055500,-45.0, 246.2,|
0.055625,-0.1, 845.1,|0.055750,44.7, 992.8,|0.055875,-33.9, 620.5,|0.056000,-20.8, -55.8,|
0.056125,48.8, -700.8,|0.056250,-16.5, -988.0,|0.056375,-40.3, -775.8,|0.056500,42.7, -150.5,|
0.056625,11.0, 557.5,|0.056750,-49.4, 980.2,|0.056875,28.9, 876.5,|0.057000,31.2, 327.2,|
0.057125,-51.8, -378.8,|0.057250,5.1, -891.3,|0.057375,41.2, -956.9,|0.057500,-37.0, -525.5,|
0.057625,-16.4, 187.1,|0.057750,52.2, 812.4,|0.057875,-24.9, 1001.2,|0.058000,-31.9, 667.2,|
0.058125,43.3, -1.6,|0.058250,-0.9, -658.6,|0.058375,-43.9, -992.3,|0.058500,36.7, -812.2,|
0.058625,23.7, -212.2,|0.058750,-50.4, 512.2,|0.058875,19.6, 963.0,|0.059000,38.8, 903.4,|
0.059125,-43.9, 380.2,|0.059250,-3.9, -328.5,|0.059375,44.6, -864.9,|0.059500,-30.4, -972.4,|
0.059625,-24.8, -572.7,|0.059750,47.9, 131.5,|0.059875,-10.7, 775.2,|0.060000,-41.8, 1000.2,|
0.060125,44.8, 709.2,|0.060250,9.7, 55.9,|0.060375,-48.6, -617.1,|0.060500,24.4, -980.3,|
0.060625,28.3, -846.5,|0.060750,-50.1, -266.5,|0.060875,2.8, 461.2,|0.061000,41.9, 945.9,|
0.061125,-34.9, 929.5,|0.061250,-18.1, 434.3,|0.061375,50.5, -276.0,|0.061500,-21.7, -837.3,|
0.061625,-36.1, -981.9,|0.061750,48.2, -620.1,|0.061875,2.2, 73.7,|0.062000,-47.4, 734.7,|
0.062125,33.6, 1005.1,|0.062250,21.1, 745.3,|0.062375,-50.2, 113.8,|0.062500,12.8, -570.4,|
0.062625,39.7, -967.4,|0.062750,-38.8, -879.7,|0.062875,-7.8, -327.8,|0.063000,50.6, 411.3,|
0.063125,-33.5, 923.5,|0.063250,-26.8, 949.5,|0.063375,50.5, 481.3,|0.063500,-7.1, -216.3,|
0.063625,-42.8, -806.6,|0.063750,41.8, -990.5,|0.063875,13.1, -667.3,|0.064000,-54.0, 13.1,|
0.064125,24.1, 694.2,|0.064250,30.2, 1003.6,|0.064375,-45.6, 786.8,|0.064500,4.7, 174.9,|
0.064625,43.6, -526.5,|0.064750,-33.8, -949.0,|0.064875,-17.7, -899.1,|0.065000,49.1, -380.8,|
0.065125,-15.9, 348.9,|0.065250,-40.9, 896.0,|0.065375,50.4, 971.6,|0.065500,2.1, 534.3,|
0.065625,-47.3, -162.3,|0.065750,34.3, -770.7,|0.065875,22.0, -991.0,|0.066000,-50.3, -708.1,|
0.066125,11.7, -46.8,|0.066250,41.2, 646.8,|0.066375,-45.0, 993.6,|0.066500,-13.0, 820.2,|
0.066625,49.3, 227.5,|0.066750,-24.8, -473.0,|0.066875,-32.0, -935.4,|0.067000,44.5, -924.1,|
0.067125,-4.8, -432.1,|0.067250,-44.6, 293.9,|0.067375,40.4, 869.6,|0.067500,17.1, 983.3,|
0.067625,-49.3, 586.7,|0.067750,19.6, -104.6,|0.067875,32.7, -734.8,|0.068000,-42.6, -990.8,|
0.068125,-1.0, -747.2,|0.068250,49.0, -103.7,|0.068375,-30.9, 598.8,|0.068500,-23.7, 989.8,|
0.068625,53.1, 854.3,|0.068750,-16.5, 282.6,|0.068875,-40.6, -423.9,|0.069000,47.0, -914.0,|
0.069125,6.6, -939.4,|0.069250,-46.2, -484.8,|0.069375,27.9, 237.6,|0.069500,30.1, 839.3,|
0.069625,-46.0, 993.4,|0.069750,9.6, 630.1,|0.069875,43.2, -44.1,|0.070000,-42.4, -693.5,|
0.070125,-13.1, -992.9,|0.070250,49.3, -784.0,|0.070375,-19.3, -162.8,|0.070500,-32.2, 549.4,|
0.070625,51.7, 976.5,|0.070750,-2.7, 881.4,|0.070875,-45.8, 336.0,|0.071000,36.5, -368.8,|
0.071125,18.6, -887.9,|0.071250,-51.4, -957.5,|0.071375,16.5, -539.5,|0.071500,36.2, 177.0,|
0.071625,-46.5, 802.9,|0.071750,-3.6, 998.4,|0.071875,47.5, 677.7,|0.072000,-29.6, 10.4,|
0.072125,-24.9, -651.5,|0.072250,49.8, -984.4,|0.072375,-12.0, -824.8,|0.072500,-41.2, -223.9,|
0.072625,43.6, 500.4,|0.072750,9.9, 964.7,|0.072875,-51.2, 907.9,|0.073000,23.6, 387.4,|
0.073125,25.7, -315.3,|0.073250,-49.1, -865.0,|0.073375,2.4, -972.5,|0.073500,42.4, -585.2,|
0.073625,-37.0, 122.4,|0.073750,-12.7, 768.4,|0.073875,50.5, 1005.3,|0.074000,-16.9, 719.8,|
0.074125,-35.8, 69.1,|0.074250,47.3, -606.9,|0.074375,-0.6, -979.4,|0.074500,-47.9, -854.6,|
0.074625,36.5, -278.3,|0.074750,19.0, 451.8,|0.074875,-47.7, 937.2,|0.075000,18.5, 935.3,|
0.075125,42.8, 442.4,|0.075250,-41.9, -260.4,|0.075375,-6.9, -830.9,|0.075500,50.8, -986.8,|
0.075625,-31.0, -633.7,|0.075750,-29.0, 59.2,|0.075875,50.1, 726.8,|0.076000,-8.7, 1004.3,|
0.076125,-43.7, 758.6,|0.076250,42.0, 125.7,|0.076375,12.0, -557.7,|0.076500,-50.7, -963.0,|
0.076625,26.0, -880.6,|0.076750,33.6, -337.8,|0.076875,-44.8, 395.3,|0.077000,-1.0, 919.7,|
0.077125,43.6, 956.5,|0.077250,-36.9, 495.8,|0.077375,-19.0, -206.2,|0.077500,50.8, -799.6,|
0.077625,-16.3, -990.6,|0.077750,-36.9, -680.6,|0.077875,47.8, 1.1,|0.078000,-0.1, 683.9,|
0.078125,-46.8, 1004.9,|0.078250,29.5, 797.0,|0.078375,23.9, 187.3,|0.078500,-49.4, -511.3,|
0.078625,11.0, -950.9,|0.078750,42.8, -903.9,|0.078875,-38.3, -388.8,|0.079000,-11.6, 336.0,|
0.079125,48.1, 891.1,|0.079250,-27.6, 972.1,|0.079375,-29.8, 545.3,|0.079500,49.0, -149.5,|
0.079625,-5.3, -761.6,|0.079750,-42.4, -995.4,|0.079875,35.5, -714.0,|0.080000,15.9, -56.1,|
0.080125,-53.0, 638.1,|0.080250,20.8, 993.6,|0.080375,33.3, 830.0,|0.080500,-43.6, 242.1,|
0.080625,-2.7, -465.7,|0.080750,47.7, -928.0,|0.080875,-32.9, -930.7,|0.081000,-20.9, -442.4,|
0.081125,51.3, 281.7,|0.081250,-14.2, 865.0,|0.081375,-40.4, 981.0,|0.081500,44.6, 594.7,|
0.081625,6.6, -90.5,|0.081750,-49.7, -725.4,|0.081875,28.5, -993.0,|0.082000,30.1, -756.7,|
0.082125,-44.4, -114.3,|0.082250,10.1, 592.7,|0.082375,45.9, 986.3,|0.082500,-39.8, 858.2,|
0.082625,-12.6, 297.3,|0.082750,50.9, -410.7,|0.082875,-23.7, -907.7,|0.083000,-35.7, -945.3,|
0.083125,47.0, -498.1,|0.083250,-4.2, 223.3,|0.083375,-44.0, 833.4,|0.083500,33.7, 996.9,|
0.083625,20.3, 638.5,|0.083750,-52.7, -36.5,|0.083875,16.5, -684.3,|0.084000,35.8, -994.9,|
0.084125,-44.0, -795.9,|0.084250,-2.4, -178.4,|0.084375,46.4, 540.5,|0.084500,-32.1, 976.0,|
0.084625,-23.5, 890.5,|0.084750,50.5, 346.3,|0.084875,-12.9, -359.9,|0.085000,-43.1, -882.1,|
0.085125,40.8, -964.8,|0.085250,7.6, -550.1,|0.085375,-47.9, 169.2,|0.085500,26.8, 794.3,|
0.085625,24.1, 1002.3,|0.085750,-45.4, 684.2,|0.085875,7.2, 25.5,|0.086000,46.2, -643.3,|
0.086125,-35.5, -982.7,|0.086250,-19.7, -827.4,|0.086375,47.3, -234.1,|0.086500,-19.4, 488.9,|
0.086625,-39.3, 959.3,|0.086750,47.5, 918.2,|0.086875,-2.2, 405.2,|0.087000,-42.7, -300.9,|
0.087125,33.7, -854.8,|0.087250,21.1, -974.1,|0.087375,-47.4, ,|0.092500,15.8, -947.8,|
0.092625,-48.2, -911.4,|0.092750,22.0, -401.0,|0.092875,37.6, 330.1,|0.093000,-46.6, 887.4,|
0.093125,2.5, 973.0,|0.093250,47.5, 558.1,|0.093375,-30.8, -136.6,|0.093500,-25.1, -758.1,|
0.093625,50.7, -993.5,|0.093750,-9.7, -726.9,|0.093875,-37.0, -68.9,|0.094000,40.6, 627.7,|
0.094125,6.9, 993.7,|0.094250,-48.8, 836.2,|0.094375,27.5, 251.3,|0.094500,25.6, -453.6,|
0.094625,-47.5, -926.8,|0.094750,9.1, -929.1,|0.094875,42.4, -455.0,|0.095000,-38.1, 270.2,|
0.095125,-11.4, 854.5,|0.095250,51.1, 986.1,|0.095375,-24.9, 606.8,|0.095500,-34.6, -77.1,|
0.095625,49.1, -714.3,|0.095750,-4.6, -991.3,|0.095875,-42.7, -764.1,|0.096000,36.1, -124.5,|
0.096125,18.9, 580.8,|0.096250,-51.0, 985.1,|0.096375,18.5, 866.9,|0.096500,40.0, 305.2,|
0.096625,-43.5, -398.0,|0.096750,-6.2, -901.1,|0.096875,51.4, -953.6,|0.097000,-33.2, -508.4,|
0.097125,-28.9, 214.0,|0.097250,46.2, 825.3,|0.097375,-8.9, 993.5,|0.097500,-41.8, 645.0,|
0.097625,43.9, -24.7,|0.097750,9.1, -676.3,|0.097875,-48.0, -990.5,|0.098000,26.5, -801.0,|
0.098125,29.7, -190.2,|0.098250,-47.7, 528.0,|0.098375,4.4, 974.1,|0.098500,44.1, 892.3,|
0.098625,-37.1, 358.5,|0.098750,-19.9, -349.4,|0.098875,51.7, -876.9,|0.099000,-20.7, -968.1,|
0.099125,-37.3, -553.3,|0.099250,47.2, 152.6,|0.099375,-3.8, 786.0,|0.099500,-41.9, 1000.6,|
0.099625,33.9, 692.7,|0.099750,21.1, 33.7,|0.099875,-52.3, -635.5,|0.100000,18.2, -984.0,|
0.100125,40.3, -836.6,|0.100250,-43.5, -245.1,|0.100375,-5.3, 478.1,|0.100500,49.9, 953.6,|
0.100625,-30.0, 921.1,|0.100750,-29.7, 412.3,|0.100875,49.4, -299.2,|0.101000,-9.0, -851.3,|
0.101125,-45.8, -979.1,|0.101250,42.0, -604.5,|0.101375,15.2, 93.2,|0.101500,-52.1, 753.4,|
0.101625,24.4, 1007.5,|0.101750,30.3, 735.1,|0.101875,-46.3, 93.0,|0.102000,2.2, -586.0,|
0.102125,44.1, -973.9,|0.102250,-38.5, -861.2,|0.102375,-21.0, -304.5,|0.102500,48.4, 426.2,|
0.102625,-20.2, 931.6,|0.102750,-38.6, 941.2,|0.102875,43.5, 466.1,|0.103000,2.6, -238.4,|
0.103125,-47.3, -817.5,|0.103250,27.3, -988.1,|0.103375,22.6, -647.7,|0.103500,-52.3, 34.7,|
0.103625,11.1, 708.6,|0.103750,42.6, 1004.0,|0.103875,-39.4, 769.3,|0.104000,-14.1, 151.3,|
0.104125,50.2, -540.4,|0.104250,-25.7, -957.3,|0.104375,-32.9, -889.0,|0.104500,47.6, -356.2,|
0.104625,-5.6, 368.4,|0.104750,-46.9, 910.4,|0.104875,38.2, 960.5,|0.105000,16.1, 515.8,|
0.105125,-50.8, -182.4,|0.105250,21.1, -781.3,|0.105375,34.4, -988.7,|0.105500,-42.1, -689.0,|
0.105625,1.1, -23.0,|0.105750,47.0, 665.4,|0.105875,-34.8, 1000.5,|0.106000,-23.7, 811.7,|
0.106125,51.3, 204.7,|0.106250,-18.6, -492.7,|0.106375,-40.1, -943.5,|0.106500,41.7, -919.7,|
0.106625,7.7, -412.7,|0.106750,-43.4, 316.2,|0.106875,28.8, 883.8,|0.107000,27.2, 977.3,|
0.107125,-49.3, 564.4,|0.107250,11.5, -124.0,|0.107375,45.8, -748.6,|0.107500,-39.5, -996.2,|
0.107625,-11.6, -736.1,|0.107750,51.0, -80.3,|0.107875,-20.5, 617.9,|0.108000,-30.7, 991.4,|
0.108125,46.3, 839.2,|0.108250,-0.4, 265.0,|0.108375,-46.9, -443.6,|0.108500,35.7, -916.3,|
0.108625,20.6, -937.4,|0.108750,-53.3, -466.8,|0.108875,20.2, 262.9,|0.109000,36.0, 849.2,|
0.109125,-45.5, 985.6,|0.109250,-2.4, 610.6,|0.109375,49.9, -72.3,|0.109500,-33.5, -708.5,|
0.109625,-26.7, -991.6,|0.109750,49.9, -773.8,|0.109875,-10.6, -139.7,|0.110000,-45.0, 575.3,|
0.110125,43.3, 983.2,|0.110250,5.9, 871.1,|0.110375,-49.8, 319.2,|0.110500,23.5, -391.9,|
0.110625,25.4, -898.7,|0.110750,-47.1, -957.7,|0.110875,4.2, -515.6,|0.111000,47.1, 202.5,|
0.111125,-38.2, 814.9,|0.111250,-18.5, 996.9,|0.111375,50.5, 657.8,|0.111500,-17.2, -10.9,|
0.111625,-37.3, -664.7,|0.111750,48.6, -988.4,|0.111875,-1.0, -810.7,|0.112000,-48.9, -197.9,|
0.112125,32.5, 518.9,|0.112250,21.8, 967.5,|0.112375,-48.3, 901.6,|0.112500,17.6, 369.8,|
0.112625,40.6, -338.9,|0.112750,-41.6, -871.8,|0.112875,-6.9, -967.0,|0.113000,48.6, -563.7,|
0.113125,-26.8, 142.8,|0.113250,-29.0, 779.6,|0.113375,48.3, 1003.4,|0.113500,-8.8, 706.9,|
0.113625,-41.6, 47.5,|0.113750,38.8, -625.8,|0.113875,12.0, -980.3,|0.114000,-51.6, -836.4,|
0.114125,22.5, -255.2,|0.114250,27.3, 469.6,|0.114375,-46.3, 949.3,|0.114500,3.4, 925.5,|
0.114625,45.7, 420.8,|0.114750,-37.0, -287.2,|0.114875,-18.3, -842.6,|0.115000,49.9, -982.0,|
0.115125,-18.8, -609.5,|0.115250,-33.9, 83.3,|0.115375,48.0, 738.9,|0.115500,-0.4, 1004.8,|
0.115625,-49.5, 740.5,|0.115750,32.0, 109.4,|0.115875,22.9, -578.8,|0.116000,-48.6, -969.5,|
0.116125,13.5, -865.8,|0.116250,38.1, -313.6,|0.116375,-41.9, 416.7,|0.116500,-13.5, 924.0,|
0.116625,44.7, 947.5,|0.116750,-25.6, 476.6,|0.116875,-35.2, -228.0,|0.117000,47.2, -814.3,|
0.117125,-7.6, -987.0,|0.117250,-43.2, -658.3,|0.117375,39.6, 22.8,|0.117500,15.8, 700.6,|
0.117625,-48.6, 1004.1,|0.117750,20.5, 779.5,|0.117875,33.0, 164.9,|0.118000,-44.7, -530.7,|
0.118125,3.6, -952.3,|0.118250,43.6, -894.8,|0.118375,-31.6, -365.6,|0.118500,-19.8, 362.5,|
0.118625,47.8, 901.1,|0.118750,-14.2, 965.8,|0.118875,-41.4, 526.0,|0.119000,43.2, -171.0,|
0.119125,7.3, -777.7,|0.119250,-51.0, -990.6,|0.119375,32.3, -701.2,|0.119500,28.9, -34.5,|
0.119625,-47.2, 657.4,|0.119750,7.0, 1000.5,|0.119875,44.4, 813.7,|0.120000,-35.6, 221.3,|
0.120125,-9.9, -478.4,|0.120250,51.4, -938.2,|0.120375,-24.5, -921.4,|0.120500,-32.6, -423.5,|
0.120625,49.1, 300.7,|0.120750,2.0, 879.5,|0.120875,-45.7, 981.1,|0.121000,37.3, 575.9,|
0.121125,18.2, -114.6,|0.121250,-51.4, -739.8,|0.121375,17.8, -993.8,|0.121500,34.8, -741.2,|
0.121625,-44.3, -93.4,|0.121750,-6.3, 610.9,|0.121875,49.7, 992.0,|0.122000,-31.7, 847.4,|
0.122125,-25.7, 274.6,|0.122250,53.0, -431.9,|0.122375,-13.1, -916.1,|0.122500,-40.7, -942.1,|
0.122625,40.8, -476.2,|0.122750,11.0, 245.0,|0.122875,-51.2, 845.0,|0.123000,24.0, 991.7,|
0.123125,30.2, 621.9,|0.123250,-49.8, -57.3,|0.123375,4.7, -700.1,|0.123500,42.3, -990.3,|
0.123625,-41.0, -779.3,|0.123750,-16.6, -151.4,|0.123875,49.0, 562.6,|0.124000,-21.7, 980.4,|
0.124125,-31.7, 877.6,|0.124250,47.6, 326.4,|0.124375,2.4, -377.0,|0.124500,-46.7, -895.4,|
0.124625,34.9, -955.3,|0.124750,23.6, -525.2,|0.124875,-53.2, 187.9,|0.125000,17.6, 807.7,|
0.125125,40.9, 1003.4,|0.125250,-41.4, 669.1,|0.125375,-8.0, -2.2,|0.125500,48.5, -659.5,|
0.125625,-28.6, -985.8,|0.125750,-28.2, -813.5,|0.125875,50.2, -211.6,|0.126000,-5.1, 511.9,|
0.126125,-42.7, 963.1,|0.126250,39.3, 908.2,|0.126375,13.0, 380.2,|0.126500,-50.6, -326.2,|
0.126625,22.8, -864.3,|0.126750,29.6, -970.6,|0.126875,-46.6, -578.1,|0.127000,2.3, 130.3,|
0.127125,46.4, 772.4,|0.127250,-34.9, 1001.1,|0.127375,-21.7, 711.0,|0.127500,52.4, 57.7,|
0.127625,-18.9, -613.1,|0.127750,-41.5, -980.2,|0.127875,46.8, -844.7,|0.128000,1.4, -272.8,|
0.128125,-44.9, 459.1,|0.128250,29.9, 944.9,|0.128375,26.0, 924.4,|0.128500,-46.9, 436.8,|
0.128625,7.5, -269.8,|0.128750,37.0, -834.7,|0.128875,-40.5, -977.8,|0.129000,-11.7, -622.6,|
0.129125,51.5, 70.0,|0.129250,-27.4, 733.1,|0.129375,-30.6, 1003.6,|0.129500,49.7, 750.7,|
0.129625,-5.6, 118.5,|0.129750,-45.0, -566.8,|0.129875,37.4, -965.3,|0.130000,11.8, -874.7,|
0.130125,-50.1, -326.4,|0.130250,19.5, 404.2,|0.130375,32.9, 918.3,|0.130500,-46.9, 949.4,|
0.130625,-2.1, 484.8,|0.130750,46.4, -214.2,|0.130875,-33.8, -805.7,|0.131000,-19.7, -987.7,|
0.131125,52.0, -664.9,|0.131250,-15.4, 11.6,|0.131375,-37.1, 690.6,|0.131500,43.7, 1004.3,|
0.131625,7.3, 786.8,|0.131750,-46.6, 171.7,|0.131875,30.6, -519.5,|0.132000,28.2, -950.3,|
0.132125,-50.9, -903.9,|0.132250,7.3, -379.6,|0.132375,45.4, 347.1,|0.132500,-38.9, 895.7,|
0.132625,-15.0, 967.6,|0.132750,51.3, 537.3,|0.132875,-20.9, -161.5,|0.133000,-31.1, -767.9,|
0.133125,47.9, -992.7,|0.133250,-3.8, -711.6,|0.133375,-46.5, -48.8,|0.133500,42.2, 646.2,|
0.133625,21.9, 998.3,|0.133750,-49.1, 823.9,|0.133875,16.3, 230.5,|0.134000,37.3, -475.2,|
0.134125,-43.2, -932.4,|0.134250,-3.3, -921.1,|0.134375,46.9, -433.3,|0.134500,-29.5, 291.3,|
0.134625,-22.8, 866.0,|0.134750,47.3, 983.5,|0.134875,-14.0, 584.9,|0.135000,-44.4, -102.6,|
0.135125,40.1, -731.6,|0.135250,6.6, -993.5,|0.135375,-49.7, -749.1,|0.135500,26.3, -106.4,|
0.135625,26.8, 595.2,|0.135750,-47.7, 986.8,|0.135875,4.5, 855.6,|0.136000,40.0, 282.9,|
0.136125,-38.8, -423.2,|0.136250,-15.9, -912.5,|0.136375,48.5, -946.0,|0.136500,-18.9, -487.9,|
0.136625,-34.0, 236.5,|0.136750,42.9, 835.2,|0.136875,0.4, 994.1,|0.137000,-45.2, 633.1,|
0.137125,36.2, -46.2,|0.137250,21.0, -690.9,|0.137375,-50.4, -989.6,|
