t,v|0.000000,295.6|0.000125,869.7|0.000250,980.8|0.000375,579.6|0.000500,-101.4|0.000625,-733.6|
0.000750,-998.2|0.000875,-749.3|0.001000,-106.3|0.001125,600.9|0.001250,984.2|0.001375,854.5|
0.001500,285.3|0.001625,-423.8|0.001750,-911.7|0.001875,-942.1|0.002000,-486.8|0.002125,240.4|
0.002250,835.5|0.002375,991.9|0.002500,628.8|0.002625,-45.5|0.002750,-694.0|0.002875,-992.1|
0.003000,-786.3|0.003125,-162.6|0.003250,553.6|0.003375,978.1|0.003500,885.7|0.003625,338.5|
0.003750,-370.8|0.003875,-889.3|0.004000,-956.9|0.004125,-534.4|0.004250,179.8|0.004375,807.9|
0.004500,1003.7|0.004625,675.0|0.004750,9.3|0.004875,-653.4|0.005000,-984.0|0.005125,-820.1|
0.005250,-219.0|0.005375,501.2|0.005500,961.0|0.005625,910.4|0.005750,391.3|0.005875,-316.7|
0.006000,-861.1|0.006125,-975.7|0.006250,-585.6|0.006375,120.7|0.006500,770.7|0.006625,1004.7|
0.006750,714.2|0.006875,65.7|0.007000,-607.9|0.007125,-974.6|0.007250,-852.0|0.007375,-277.1|
0.007500,450.5|0.007625,940.8|0.007750,931.3|0.007875,443.4|0.008000,-263.8|0.008125,-830.9|
0.008250,-987.1|0.008375,-627.7|0.008500,63.2|0.008625,728.3|0.008750,1008.6|0.008875,757.0|
0.009000,121.0|0.009125,-561.7|0.009250,-963.7|0.009375,-880.9|0.009500,-336.6|0.009625,396.9|
0.009750,919.9|0.009875,952.7|0.010000,494.6|0.010125,-207.8|0.010250,-800.3|0.010375,-990.6|
0.010500,-672.1|0.010625,-0.8|0.010750,684.0|0.010875,1006.0|0.011000,793.8|0.011125,181.6|
0.011250,-512.1|0.011375,-951.0|0.011500,-907.5|0.011625,-392.6|0.011750,337.7|0.011875,893.5|
0.012000,972.3|0.012125,543.9|0.012250,-151.7|0.012375,-763.1|0.012500,-992.8|0.012625,-715.5|
0.012750,-60.7|0.012875,638.7|0.013000,991.7|0.013125,828.3|0.013250,236.0|0.013375,-465.3|
0.013500,-927.4|0.013625,-925.1|0.013750,-441.9|0.013875,284.4|0.014000,864.4|0.014125,983.3|
0.014250,592.6|0.014375,-89.8|0.014500,-727.8|0.014625,-995.4|0.014750,-755.0|0.014875,-114.4|
0.015000,594.2|0.015125,985.0|0.015250,859.4|0.015375,292.9|0.015500,-415.1|0.015625,-908.3|
0.015750,-947.9|0.015875,-493.0|0.016000,227.1|0.016125,830.5|0.016250,995.0|0.016375,638.0|
0.016500,-37.4|0.016625,-686.8|0.016750,-988.9|0.016875,-792.8|0.017000,-178.1|0.017125,541.8|
0.017250,975.3|0.017375,892.9|0.017500,346.1|0.017625,-360.7|0.017750,-884.3|0.017875,-965.8|
0.018000,-544.1|0.018125,167.7|0.018250,797.5|0.018375,1006.2|0.018500,682.2|0.018625,22.8|
0.018750,-641.7|0.018875,-985.7|0.019000,-827.1|0.019125,-229.6|0.019250,493.5|0.019375,957.4|
0.019500,912.6|0.019625,403.6|0.019750,-305.1|0.019875,-851.7|0.020000,-973.0|0.020125,-591.5|
0.020250,109.4|0.020375,759.3|0.020500,1004.3|0.020625,725.0|0.020750,79.2|0.020875,-597.5|
0.021000,-972.6|0.021125,-856.4|0.021250,-290.8|0.021375,440.8|0.021500,940.1|0.021625,936.0|
0.021750,455.2|0.021875,-250.1|0.022000,-824.4|0.022125,-984.4|0.022250,-639.3|0.022375,49.4|
0.022500,722.0|0.022625,1008.7|0.022750,761.0|0.022875,131.0|0.023000,-551.3|0.023125,-963.0|
0.023250,-886.0|0.023375,-348.8|0.023500,385.5|0.023625,913.7|0.023750,956.3|0.023875,507.1|
0.024000,-190.6|0.024125,-789.4|0.024250,-989.2|0.024375,-683.7|0.024500,-8.5|0.024625,675.6|
0.024750,1004.1|0.024875,801.6|0.025000,192.8|0.025125,-502.6|0.025250,-946.8|0.025375,-908.5|
0.025500,-397.5|0.025625,328.3|0.025750,888.4|0.025875,970.5|0.026000,556.5|0.026125,-137.1|
0.026250,-758.4|0.026375,-990.9|0.026500,-724.1|0.026625,-72.5|0.026750,627.6|0.026875,996.6|
0.027000,834.0|0.027125,251.3|0.027250,-456.6|0.027375,-926.3|0.027500,-930.0|0.027625,-454.9|
0.027750,273.5|0.027875,857.0|0.028000,987.5|0.028125,602.9|0.028250,-77.5|0.028375,-720.4|
0.028500,-992.3|0.028625,-760.5|0.028750,-130.3|0.028875,582.8|0.029000,989.0|0.029125,867.9|
0.029250,298.9|0.029375,-402.5|0.029500,-907.0|0.029625,-949.9|0.029750,-506.6|0.029875,213.2|
0.030000,823.4|0.030125,997.1|0.030250,647.0|0.030375,-26.2|0.030500,-677.8|0.030625,-989.1|
0.030750,-800.9|0.030875,-184.5|0.031000,529.8|0.031125,971.4|0.031250,893.5|0.031375,362.3|
0.031500,-350.3|0.031625,-879.6|0.031750,-968.5|0.031875,-551.1|0.032000,157.0|0.032125,787.4|
0.032250,1002.2|0.032375,689.5|0.032500,36.0|0.032625,-633.6|0.032750,-986.7|0.032875,-832.1|
0.033000,-242.6|0.033125,481.5|0.033250,954.2|0.033375,919.4|0.033500,413.1|0.033625,-294.5|
0.033750,-851.4|0.033875,-977.4|0.034000,-602.4|0.034125,96.7|0.034250,749.8|0.034375,1003.6|
0.034500,733.1|0.034625,92.0|0.034750,-594.1|0.034875,-973.3|0.035000,-860.3|0.035125,-299.5|
0.035250,426.8|0.035375,935.3|0.035500,940.0|0.035625,463.3|0.035750,-236.0|0.035875,-819.7|
0.036000,-987.3|0.036125,-651.5|0.036250,35.5|0.036375,707.8|0.036500,1004.7|0.036625,767.8|
0.036750,149.7|0.036875,-543.1|0.037000,-959.8|0.037125,-891.6|0.037250,-355.5|0.037375,376.5|
