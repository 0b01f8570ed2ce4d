t,v|0.000000,294.6|0.000125,870.0|0.000250,982.9|0.000375,584.6|0.000500,-106.7|0.000625,-734.2|
0.000750,-995.9|0.000875,-747.9|0.001000,-106.9|0.001125,604.3|0.001250,990.5|0.001375,853.2|
0.001500,280.7|0.001625,-424.2|0.001750,-914.5|0.001875,-946.4|0.002000,-481.1|0.002125,244.6|
0.002250,836.3|0.002375,990.7|0.002500,630.7|0.002625,-46.7|0.002750,-697.4|0.002875,-995.7|
0.003000,-783.7|0.003125,-166.8|0.003250,556.4|0.003375,975.7|0.003500,883.2|0.003625,337.1|
0.003750,-372.0|0.003875,-889.3|0.004000,-960.6|0.004125,-532.3|0.004250,179.6|0.004375,804.3|
0.004500,999.6|0.004625,672.6|0.004750,8.0|0.004875,-652.2|0.005000,-982.4|0.005125,-817.0|
0.005250,-220.4|0.005375,506.1|0.005500,962.8|0.005625,910.0|0.005750,390.7|0.005875,-319.4|
0.006000,-861.4|0.006125,-974.1|0.006250,-586.6|0.006375,118.4|0.006500,771.0|0.006625,1005.3|
0.006750,717.0|0.006875,67.4|0.007000,-608.9|0.007125,-976.0|0.007250,-848.7|0.007375,-278.8|
0.007500,451.2|0.007625,943.5|0.007750,932.2|0.007875,444.1|0.008000,-263.9|0.008125,-830.7|
0.008250,-984.4|0.008375,-627.6|0.008500,60.2|0.008625,730.6|0.008750,1005.0|0.008875,754.2|
0.009000,122.5|0.009125,-560.5|0.009250,-966.3|0.009375,-875.9|0.009500,-331.8|0.009625,397.1|
0.009750,916.0|0.009875,953.5|0.010000,493.6|0.010125,-210.4|0.010250,-798.4|0.010375,-986.1|
0.010500,-675.2|0.010625,3.9|0.010750,687.3|0.010875,1001.0|0.011000,792.5|0.011125,181.8|
0.011250,-512.8|0.011375,-951.3|0.011500,-904.7|0.011625,-389.5|0.011750,342.4|0.011875,889.8|
0.012000,969.5|0.012125,543.7|0.012250,-151.0|0.012375,-762.5|0.012500,-995.3|0.012625,-710.6|
0.012750,-58.4|0.012875,641.4|0.013000,998.7|0.013125,829.7|0.013250,237.3|0.013375,-465.6|
0.013500,-930.8|0.013625,-926.3|0.013750,-442.6|0.013875,285.0|0.014000,865.2|0.014125,982.7|
0.014250,590.8|0.014375,-90.6|0.014500,-727.0|0.014625,-997.3|0.014750,-751.6|0.014875,-117.8|
0.015000,590.7|0.015125,988.8|0.015250,857.4|0.015375,291.6|0.015500,-410.6|0.015625,-910.1|
0.015750,-942.0|0.015875,-494.6|0.016000,231.6|0.016125,832.2|0.016250,995.0|0.016375,637.5|
0.016500,-36.6|0.016625,-686.8|0.016750,-991.0|0.016875,-790.5|0.017000,-177.3|0.017125,541.5|
0.017250,969.5|0.017375,891.7|0.017500,348.0|0.017625,-360.0|0.017750,-883.8|0.017875,-961.0|
0.018000,-544.3|0.018125,169.5|0.018250,796.7|0.018375,1001.6|0.018500,682.6|0.018625,17.5|
0.018750,-641.2|0.018875,-987.6|0.019000,-827.9|0.019125,-231.3|0.019250,492.2|0.019375,958.7|
0.019500,918.1|0.019625,405.6|0.019750,-303.3|0.019875,-856.4|0.020000,-971.8|0.020125,-594.9|
0.020250,108.7|0.020375,761.2|0.020500,1004.9|0.020625,724.1|0.020750,78.0|0.020875,-596.0|
0.021000,-979.6|0.021125,-854.4|0.021250,-287.6|0.021375,439.1|0.021500,938.2|0.021625,935.7|
0.021750,456.6|0.021875,-245.0|0.022000,-827.3|0.022125,-982.5|0.022250,-639.3|0.022375,48.9|
0.022500,717.7|0.022625,1005.0|0.022750,761.2|0.022875,133.2|0.023000,-548.8|0.023125,-961.7|
0.023250,-883.9|0.023375,-345.1|0.023500,385.8|0.023625,910.8|0.023750,955.4|0.023875,506.6|
0.024000,-193.3|0.024125,-794.5|0.024250,-992.6|0.024375,-685.1|0.024500,-8.5|0.024625,676.4|
0.024750,1001.9|0.024875,799.2|0.025000,193.5|0.025125,-503.7|0.025250,-946.9|0.025375,-909.3|
0.025500,-401.7|0.025625,330.9|0.025750,888.6|0.025875,972.4|0.026000,555.9|0.026125,-138.7|
0.026250,-757.8|0.026375,-996.1|0.026500,-727.6|0.026625,-71.4|0.026750,631.0|0.026875,997.3|
0.027000,833.3|0.027125,249.4|0.027250,-452.9|0.027375,-924.5|0.027500,-931.0|0.027625,-451.2|
0.027750,273.7|0.027875,856.2|0.028000,987.6|0.028125,597.6|0.028250,-82.2|0.028375,-718.0|
0.028500,-992.6|0.028625,-763.7|0.028750,-126.5|0.028875,585.3|0.029000,982.8|0.029125,864.8|
0.029250,305.2|0.029375,-401.0|0.029500,-903.4|0.029625,-948.9|0.029750,-507.5|0.029875,215.9|
0.030000,827.4|0.030125,998.8|0.030250,648.7|0.030375,-24.9|0.030500,-676.5|0.030625,-990.0|
0.030750,-802.4|0.030875,-187.8|0.031000,532.9|0.031125,969.5|0.031250,892.4|0.031375,358.8|
0.031500,-349.8|0.031625,-878.1|0.031750,-966.0|0.031875,-554.6|0.032000,157.8|0.032125,789.8|
0.032250,1003.6|0.032375,688.9|0.032500,27.1|0.032625,-635.2|0.032750,-981.4|0.032875,-833.2|
0.033000,-245.7|0.033125,479.0|0.033250,955.1|0.033375,918.6|0.033500,413.2|0.033625,-292.7|
0.033750,-848.9|0.033875,-973.6|0.034000,-602.9|0.034125,98.7|0.034250,752.5|0.034375,1004.3|
0.034500,732.7|0.034625,89.3|0.034750,-591.4|0.034875,-971.7|0.035000,-864.5|0.035125,-297.9|
0.035250,426.7|0.035375,931.5|0.035500,942.1|0.035625,463.8|0.035750,-239.7|0.035875,-820.1|
0.036000,-989.7|0.036125,-653.1|0.036250,34.9|0.036375,713.2|0.036500,1005.8|0.036625,771.7|
0.036750,146.7|0.036875,-542.7|0.037000,-958.0|0.037125,-893.2|0.037250,-358.6|0.037375,371.7|
