t,v|0.000000,289.6|0.000125,871.2|0.000250,983.8|0.000375,581.9|0.000500,-108.0|0.000625,-734.1|
0.000750,-997.7|0.000875,-747.5|0.001000,-102.5|0.001125,605.4|0.001250,989.7|0.001375,853.8|
0.001500,283.6|0.001625,-420.5|0.001750,-913.8|0.001875,-945.7|0.002000,-485.9|0.002125,235.5|
0.002250,837.0|# gain changed|0.002375,992.8|0.002500,630.2|0.002625,-47.6|0.002750,-694.1|
0.002875,-992.6|0.003000,-783.9|0.003125,-161.0|0.003250,555.1|0.003375,979.7|0.003500,882.4|
0.003625,336.6|0.003750,-367.5|0.003875,-888.6|0.004000,-959.2|0.004125,-535.5|0.004250,181.7|
0.004375,803.6|0.004500,998.7|0.004625,673.8|0.004750,8.6|0.004875,-650.5|0.005000,-986.8|
0.005125,-819.0|0.005250,-221.3|0.005375,503.4|0.005500,959.5|0.005625,911.8|0.005750,388.2|
0.005875,-318.0|0.006000,-863.3|0.006125,-972.2|0.006250,-583.3|0.006375,121.9|0.006500,766.5|
0.006625,1003.5|0.006750,713.8|0.006875,66.3|0.007000,-609.1|0.007125,-976.4|0.007250,-850.2|
0.007375,-276.2|0.007500,450.0|0.007625,940.0|0.007750,931.0|0.007875,443.9|0.008000,-261.7|
0.008125,-828.0|0.008250,-983.3|0.008375,-626.4|0.008500,65.5|0.008625,725.1|0.008750,1008.1|
0.008875,758.1|0.009000,127.0|0.009125,-561.8|0.009250,-962.7|0.009375,-880.5|0.009500,-334.5|
0.009625,396.1|0.009750,922.4|0.009875,953.1|0.010000,496.9|0.010125,-206.6|0.010250,-800.6|
0.010375,-990.0|0.010500,-672.9|0.010625,0.9|0.010750,686.0|0.010875,1001.5|0.011000,791.4|
0.011125,181.7|0.011250,-514.2|0.011375,-951.0|0.011500,-908.4|0.011625,-389.3|0.011750,341.0|
0.011875,892.1|0.012000,971.0|0.012125,541.7|0.012250,-149.6|0.012375,-763.1|0.012500,-993.4|
0.012625,-717.3|0.012750,-56.9|0.012875,640.0|0.013000,998.8|0.013125,828.4|0.013250,238.2|
0.013375,-465.4|0.013500,-928.6|0.013625,-925.3|0.013750,-443.9|0.013875,285.1|0.014000,864.6|
0.014125,984.3|0.014250,590.1|0.014375,-90.0|0.014500,-729.8|0.014625,-993.5|0.014750,-756.1|
0.014875,-113.8|0.015000,591.7|0.015125,987.0|0.015250,860.9|0.015375,294.3|0.015500,-413.7|
0.015625,-907.1|0.015750,-946.2|0.015875,-492.8|0.016000,225.2|0.016125,831.9|0.016250,994.1|
0.016375,637.1|0.016500,-35.7|0.016625,-685.0|0.016750,-988.1|0.016875,-792.7|0.017000,-174.0|
0.017125,545.6|0.017250,973.5|0.017375,888.8|0.017500,348.5|0.017625,-361.4|0.017750,-885.7|
0.017875,-960.8|0.018000,-544.6|0.018125,167.7|0.018250,794.5|0.018375,1002.1|0.018500,685.0|
0.018625,19.0|0.018750,-645.1|0.018875,-982.2|0.019000,-823.1|0.019125,-229.6|0.019250,491.0|
0.019375,958.3|0.019500,913.2|0.019625,402.9|0.019750,-306.8|0.019875,-855.6|0.020000,-973.2|
0.020125,-592.4|0.020250,108.4|0.020375,759.3|0.020500,1005.9|0.020625,723.4|0.020750,79.1|
0.020875,-597.5|0.021000,-971.6|0.021125,-861.1|0.021250,-292.1|0.021375,436.8|0.021500,938.9|
0.021625,942.4|0.021750,454.7|0.021875,-250.9|0.022000,-823.2|0.022125,-990.2|0.022250,-639.5|
0.022375,43.4|0.022500,719.0|0.022625,1004.3|0.022750,762.7|0.022875,136.6|0.023000,-553.3|
0.023125,-959.4|0.023250,-885.0|0.023375,-344.9|0.023500,389.8|0.023625,913.0|0.023750,959.1|
0.023875,503.7|0.024000,-192.8|0.024125,-790.3|0.024250,-991.2|0.024375,-681.0|0.024500,-6.6|
0.024625,678.4|0.024750,1001.9|0.024875,800.3|0.025000,195.0|0.025125,-506.6|0.025250,-946.6|
0.025375,-909.0|0.025500,-399.3|0.025625,332.7|0.025750,890.8|0.025875,974.4|0.026000,555.6|
0.026125,-141.4|0.026250,-756.7|0.026375,-993.8|0.026500,-724.7|0.026625,-69.0|0.026750,631.5|
0.026875,993.0|0.027000,833.4|0.027125,245.6|0.027250,-451.4|0.027375,-928.2|0.027500,-935.2|
0.027625,-452.1|0.027750,271.7|0.027875,859.6|0.028000,986.1|0.028125,606.5|0.028250,-80.4|
0.028375,-717.7|0.028500,-993.5|0.028625,-763.5|0.028750,-126.5|0.028875,586.6|0.029000,983.6|
0.029125,863.7|0.029250,305.8|0.029375,-399.9|0.029500,-906.6|0.029625,-951.9|0.029750,-507.2|
0.029875,215.4|0.030000,826.1|0.030125,995.1|0.030250,645.7|0.030375,-23.1|0.030500,-681.4|
0.030625,-988.6|0.030750,-799.5|0.030875,-182.8|0.031000,535.0|0.031125,969.4|0.031250,893.7|
0.031375,358.7|0.031500,-350.5|0.031625,-878.1|0.031750,-964.0|0.031875,-557.9|0.032000,155.4|
0.032125,792.4|0.032250,1004.3|0.032375,689.8|0.032500,31.4|0.032625,-636.1|0.032750,-985.9|
0.032875,-830.2|0.033000,-244.3|0.033125,480.1|0.033250,950.4|0.033375,918.9|0.033500,411.7|
0.033625,-291.5|0.033750,-850.9|0.033875,-977.8|0.034000,-600.6|0.034125,98.1|0.034250,750.8|
0.034375,1001.3|0.034500,735.4|0.034625,91.6|0.034750,-590.2|0.034875,-972.5|0.034925,12.5|
0.035000,-864.8|0.035125,-303.0|0.035250,425.3|0.035375,933.6|0.035500,942.9|0.035625,465.2|
0.035750,-238.3|0.035875,-817.8|0.036000,-986.6|0.036125,-650.0|0.036250,38.6|0.036375,712.5|
0.036500,1006.2|0.036625,773.9|0.036750,146.7|0.036875,-544.3|0.037000,-956.1|0.037125,-891.5|
0.037250,-356.5|0.037375,373.1|
