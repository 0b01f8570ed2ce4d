v,t,flag|294.7,0.000000,ok|873.3,0.000125,ok|985.0,0.000250,ok|585.7,0.000375,ok|-104.6,0.000500,ok|
-736.9,0.000625,ok|-993.1,0.000750,ok|-748.3,0.000875,ok|-103.7,0.001000,ok|598.7,0.001125,ok|
988.6,0.001250,ok|853.9,0.001375,ok|280.2,0.001500,ok|-422.7,0.001625,ok|-909.9,0.001750,ok|
-942.8,0.001875,ok|-485.7,0.002000,ok|242.7,0.002125,ok|834.6,0.002250,ok|991.2,0.002375,ok|
630.3,0.002500,ok|-49.1,0.002625,ok|-698.7,0.002750,ok|-991.4,0.002875,ok|-783.1,0.003000,ok|
-164.4,0.003125,ok|556.4,0.003250,ok|977.6,0.003375,ok|885.3,0.003500,ok|334.1,0.003625,ok|
-370.9,0.003750,ok|-885.9,0.003875,ok|-956.1,0.004000,ok|-532.3,0.004125,ok|179.8,0.004250,ok|
804.7,0.004375,ok|999.5,0.004500,ok|676.0,0.004625,ok|8.2,0.004750,ok|-652.0,0.004875,ok|
-990.1,0.005000,ok|-822.2,0.005125,ok|-217.4,0.005250,ok|502.8,0.005375,ok|961.2,0.005500,ok|
905.4,0.005625,ok|391.0,0.005750,ok|-313.1,0.005875,ok|-864.8,0.006000,ok|-978.1,0.006125,ok|
-583.7,0.006250,ok|119.9,0.006375,ok|766.7,0.006500,ok|1002.4,0.006625,ok|713.4,0.006750,ok|
64.6,0.006875,ok|-606.8,0.007000,ok|-977.0,0.007125,ok|-849.3,0.007250,ok|-280.3,0.007375,ok|
451.3,0.007500,ok|940.6,0.007625,ok|933.3,0.007750,ok|445.6,0.007875,ok|-262.4,0.008000,ok|
-832.6,0.008125,ok|-986.9,0.008250,ok|-629.8,0.008375,ok|63.2,0.008500,ok|726.0,0.008625,ok|
1005.5,0.008750,ok|752.4,0.008875,ok|121.7,0.009000,ok|-561.0,0.009125,ok|-962.0,0.009250,ok|
-880.1,0.009375,ok|-337.6,0.009500,ok|395.3,0.009625,ok|915.8,0.009750,ok|953.0,0.009875,ok|
498.8,0.010000,ok|-206.2,0.010125,ok|-799.5,0.010250,ok|-988.5,0.010375,ok|-674.9,0.010500,ok|
3.0,0.010625,ok|685.1,0.010750,ok|1003.7,0.010875,ok|790.3,0.011000,ok|182.6,0.011125,ok|
-512.0,0.011250,ok|-953.5,0.011375,ok|-910.5,0.011500,ok|-391.1,0.011625,ok|343.5,0.011750,ok|
893.1,0.011875,ok|972.0,0.012000,ok|545.8,0.012125,ok|-148.7,0.012250,ok|-765.2,0.012375,ok|
-995.1,0.012500,ok|-715.3,0.012625,ok|-55.8,0.012750,ok|640.9,0.012875,ok|997.3,0.013000,ok|
826.9,0.013125,ok|239.8,0.013250,ok|-463.1,0.013375,ok|-928.2,0.013500,ok|-932.7,0.013625,ok|
-440.9,0.013750,ok|279.1,0.013875,ok|864.4,0.014000,ok|983.1,0.014125,ok|592.9,0.014250,ok|
-94.4,0.014375,ok|-726.7,0.014500,ok|-993.8,0.014625,ok|-754.7,0.014750,ok|-117.7,0.014875,ok|
587.6,0.015000,ok|985.3,0.015125,ok|860.8,0.015250,ok|291.7,0.015375,ok|-411.8,0.015500,ok|
-909.2,0.015625,ok|-948.8,0.015750,ok|-492.5,0.015875,ok|229.5,0.016000,ok|831.8,0.016125,ok|
994.7,0.016250,ok|640.6,0.016375,ok|-38.8,0.016500,ok|-687.5,0.016625,ok|-988.7,0.016750,ok|
-790.3,0.016875,ok|-175.7,0.017000,ok|541.8,0.017125,ok|974.4,0.017250,ok|885.9,0.017375,ok|
347.2,0.017500,ok|-360.4,0.017625,ok|-888.6,0.017750,ok|-961.9,0.017875,ok|-543.4,0.018000,ok|
169.9,0.018125,ok|794.2,0.018250,ok|999.3,0.018375,ok|681.1,0.018500,ok|18.7,0.018625,ok|
-639.3,0.018750,ok|-986.4,0.018875,ok|-826.6,0.019000,ok|-232.3,0.019125,ok|493.0,0.019250,ok|
960.0,0.019375,ok|912.5,0.019500,ok|403.6,0.019625,ok|-305.8,0.019750,ok|-858.3,0.019875,ok|
-975.6,0.020000,ok|-595.9,0.020125,ok|112.1,0.020250,ok|757.8,0.020375,ok|1007.3,0.020500,ok|
727.0,0.020625,ok|77.5,0.020750,ok|-600.5,0.020875,ok|-974.4,0.021000,ok|-859.0,0.021125,ok|
-287.9,0.021250,ok|439.6,0.021375,ok|935.6,0.021500,ok|936.2,0.021625,ok|455.8,0.021750,ok|
-254.0,0.021875,ok|-822.1,0.022000,ok|-986.9,0.022125,ok|-639.5,0.022250,ok|47.7,0.022375,ok|
721.9,0.022500,ok|1007.0,0.022625,ok|766.3,0.022750,ok|137.3,0.022875,ok|-552.0,0.023000,ok|
-958.3,0.023125,ok|-883.7,0.023250,ok|-344.8,0.023375,ok|385.9,0.023500,ok|915.3,0.023625,ok|
957.9,0.023750,ok|505.0,0.023875,ok|-198.5,0.024000,ok|-788.1,0.024125,ok|-994.1,0.024250,ok|
-687.2,0.024375,ok|-11.2,0.024500,ok|679.6,0.024625,ok|1004.3,0.024750,ok|799.3,0.024875,ok|
193.4,0.025000,ok|-503.8,0.025125,ok|-949.4,0.025250,ok|-910.7,0.025375,ok|-399.8,0.025500,ok|
331.4,0.025625,ok|885.0,0.025750,ok|969.2,0.025875,ok|551.6,0.026000,ok|-138.2,0.026125,ok|
-756.2,0.026250,ok|-994.0,0.026375,ok|-724.0,0.026500,ok|-69.9,0.026625,ok|627.6,0.026750,ok|
995.8,0.026875,ok|835.3,0.027000,ok|250.3,0.027125,ok|-451.1,0.027250,ok|-928.6,0.027375,ok|
-936.5,0.027500,ok|-457.2,0.027625,ok|276.4,0.027750,ok|855.9,0.027875,ok|987.6,0.028000,ok|
602.2,0.028125,ok|-80.3,0.028250,ok|-711.6,0.028375,ok|-994.8,0.028500,ok|-763.4,0.028625,ok|
-129.3,0.028750,ok|583.2,0.028875,ok|985.5,0.029000,ok|863.9,0.029125,ok|307.3,0.029250,ok|
-399.7,0.029375,ok|-902.8,0.029500,ok|-950.7,0.029625,ok|-505.7,0.029750,ok|211.0,0.029875,ok|
826.4,0.030000,ok|994.6,0.030125,ok|646.9,0.030250,ok|-22.5,0.030375,ok|-679.2,0.030500,ok|
-990.9,0.030625,ok|-797.5,0.030750,ok|-182.9,0.030875,ok|531.6,0.031000,ok|972.8,0.031125,ok|
892.9,0.031250,ok|360.0,0.031375,ok|-348.1,0.031500,ok|-880.5,0.031625,ok|-963.9,0.031750,ok|
-551.3,0.031875,ok|155.9,0.032000,ok|790.0,0.032125,ok|1000.5,0.032250,ok|695.0,0.032375,ok|
33.1,0.032500,ok|-636.9,0.032625,ok|-981.2,0.032750,ok|-835.4,0.032875,ok|-245.8,0.033000,ok|
477.2,0.033125,ok|956.0,0.033250,ok|924.0,0.033375,ok|411.4,0.033500,ok|-296.2,0.033625,ok|
-851.1,0.033750,ok|-979.2,0.033875,ok|-601.6,0.034000,ok|99.7,0.034125,ok|749.1,0.034250,ok|
1006.5,0.034375,ok|729.0,0.034500,ok|93.5,0.034625,ok|-589.5,0.034750,ok|-973.7,0.034875,ok|
-859.9,0.035000,ok|-301.5,0.035125,ok|431.0,0.035250,ok|934.8,0.035375,ok|945.2,0.035500,ok|
463.3,0.035625,ok|-239.7,0.035750,ok|-818.2,0.035875,ok|-987.3,0.036000,ok|-645.2,0.036125,ok|
36.0,0.036250,ok|712.1,0.036375,ok|1007.7,0.036500,ok|767.5,0.036625,ok|145.7,0.036750,ok|
-544.2,0.036875,ok|-959.7,0.037000,ok|-889.6,0.037125,ok|-357.3,0.037250,ok|373.7,0.037375,ok|-41|
