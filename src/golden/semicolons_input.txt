Model;DL-4|Started 6 Jan, "run 3||ok;292.3;0|ok,1;871.5;1|ok;981.5;2|ok,1;579.1;3|ok;-103.2;4|
ok,1;-733.4;5|ok;-994.3;6|ok,1;-749.7;0|ok;-105.0;1|ok,1;605.4;2|ok;987.5;3|ok,1;846.5;4|ok;280.4;5|
ok,1;-425.7;6|ok;-913.5;0|ok,1;-944.1;1|ok;-486.1;2|ok,1;236.4;3|ok;840.9;4|ok,1;990.1;5|ok;633.4;6|
ok,1;-49.0;0|ok;-696.4;1|ok,1;-990.3;2|ok;-783.6;3|ok,1;-164.9;4|ok;555.0;5|ok,1;973.0;6|ok;881.2;0|
ok,1;339.3;1|ok;-371.4;2|ok,1;-891.6;3|ok;-959.0;4|ok,1;-533.0;5|ok;179.8;6|ok,1;800.8;0|
ok;1000.0;1|ok,1;674.7;2|ok;11.1;3|ok,1;-648.5;4|ok;-986.6;5|ok,1;-820.2;6|ok;-221.0;0|ok,1;505.1;1|
ok;958.9;2|ok,1;912.2;3|ok;385.5;4|ok,1;-315.6;5|ok;-863.2;6|ok,1;-972.6;0|ok;-582.0;1|ok,1;118.6;2|
ok;767.0;3|ok,1;1005.4;4|ok;717.2;5|ok,1;65.1;6|ok;-610.0;0|ok,1;-980.8;1|ok;-845.8;2|ok,1;-278.5;3|
ok;449.7;4|ok,1;938.5;5|ok;935.0;6|ok,1;442.7;0|ok;-259.6;1|ok,1;-830.2;2|ok;-983.6;3|ok,1;-628.5;4|
ok;59.5;5|ok,1;726.6;6|ok;1004.5;0|ok,1;753.3;1|ok;124.3;2|ok,1;-562.1;3|ok;-961.7;4|ok,1;-886.2;5|
ok;-335.7;6|ok,1;394.2;0|ok;917.9;1|ok,1;954.4;2|ok;495.8;3|ok,1;-206.7;4|ok;-800.2;5|ok,1;-989.5;6|
ok;-673.5;0|ok,1;-1.4;1|ok;684.2;2|ok,1;1000.1;3|ok;790.8;4|ok,1;181.5;5|ok;-513.6;6|ok,1;-948.8;0|
ok;-906.9;1|ok,1;-389.7;2|ok;338.7;3|ok,1;893.8;4|ok;972.0;5|ok,1;548.3;6|ok;-147.9;0|ok,1;-765.5;1|
ok;-994.9;2|ok,1;-717.9;3|ok;-56.4;4|ok,1;643.7;5|ok;998.0;6|ok,1;823.4;0|ok;235.2;1|ok,1;-466.6;2|
ok;-929.3;3|ok,1;-927.7;4|ok;-442.3;5|ok,1;287.4;6|ok;862.4;0|ok,1;982.7;1|ok;596.6;2|ok,1;-92.8;3|
ok;-727.6;4|ok,1;-998.2;5|ok;-758.4;6|ok,1;-121.0;0|ok;592.7;1|ok,1;987.0;2|ok;861.7;3|ok,1;293.1;4|
ok;-414.1;5|ok,1;-910.0;6|ok;-943.2;0|ok,1;-498.3;1|ok;226.6;2|ok,1;832.0;3|ok;996.1;4|ok,1;637.9;5|
ok;-35.2;6|ok,1;-684.2;0|ok;-991.3;1|ok,1;-793.0;2|ok;-175.1;3|ok,1;541.4;4|ok;973.3;5|ok,1;888.1;6|
ok;348.6;0|ok,1;-357.3;1|ok;-881.1;2|ok,1;-963.9;3|ok;-543.7;4|ok,1;168.4;5|ok;798.5;6|
ok,1;1001.9;0|ok;683.2;1|ok,1;20.3;2|ok;-644.9;3|ok,1;-982.7;4|ok;-823.3;5|ok,1;-231.3;6|ok;493.0;0|
ok,1;957.6;1|ok;913.8;2|ok,1;398.3;3|ok;-304.8;4|ok,1;-855.6;5|ok;-977.0;6|ok,1;-595.0;0|ok;111.4;1|
ok,1;755.6;2|ok;1008.9;3|ok,1;725.7;4|ok;83.5;5|ok,1;-600.2;6|ok;-974.7;0|ok,1;-858.0;1|ok;-289.4;2|
ok,1;438.8;3|ok;935.6;4|ok,1;939.7;5|ok;452.8;6|ok,1;-252.1;0|ok;-824.4;1|ok,1;-986.4;2|ok;-640.0;3|
ok,1;50.3;4|ok;718.0;5|ok,1;1002.9;6|ok;763.5;0|ok,1;135.5;1|ok;-548.7;2|ok,1;-963.8;3|ok;-883.1;4|
ok,1;-347.3;5|ok;384.1;6|ok,1;913.2;0|ok;957.8;1|ok,1;507.1;2|ok;-191.8;3|ok,1;-793.5;4|ok;-988.8;5|
ok,1;-680.9;6|ok;-8.2;0|ok,1;674.2;1|ok;1003.7;2|ok,1;800.2;3|ok;193.5;4|ok,1;-504.3;5|ok;-944.1;6|
ok,1;-907.8;0|ok;-398.1;1|ok,1;328.6;2|ok;889.3;3|ok,1;976.6;4|ok;552.8;5|ok,1;-135.9;6|ok;-759.0;0|
ok,1;-993.2;1|ok;-723.1;2|ok,1;-66.2;3|ok;630.9;4|ok,1;994.0;5|ok;833.0;6|ok,1;246.6;0|ok;-452.1;1|
ok,1;-926.6;2|ok;-933.3;3|ok,1;-452.5;4|ok;270.6;5|ok,1;856.9;6|ok;985.9;0|ok,1;605.6;1|ok;-78.9;2|
ok,1;-718.3;3|ok;-996.9;4|ok,1;-762.5;5|ok;-128.0;6|ok,1;583.4;0|ok;985.6;1|ok,1;865.2;2|ok;306.5;3|
ok,1;-400.3;4|ok;-903.2;5|ok,1;-951.3;6|ok;-506.1;0|ok,1;215.7;1|ok;822.9;2|ok,1;996.2;3|ok;646.4;4|
ok,1;-27.3;5|ok;-676.1;6|ok,1;-990.0;0|ok;-799.1;1|ok,1;-184.9;2|ok;530.0;3|ok,1;970.4;4|ok;894.8;5|
ok,1;360.9;6|ok;-351.2;0|ok,1;-876.8;1|ok;-965.5;2|ok,1;-552.2;3|ok;158.1;4|ok,1;790.6;5|
ok;1007.1;6|ok,1;691.4;0|ok;32.2;1|ok,1;-635.1;2|ok;-984.6;3|ok,1;-832.6;4|ok;-248.2;5|ok,1;481.3;6|
ok;954.1;0|ok,1;921.6;1|ok;412.0;2|ok,1;-292.2;3|ok;-851.3;4|ok,1;-978.3;5|ok;-606.4;6|ok,1;95.3;0|
ok;749.6;1|ok,1;1008.5;2|ok;733.6;3|ok,1;88.3;4|ok;-588.3;5|ok,1;-971.3;6||ok,1;-301.7;1|ok;428.3;2|
ok,1;932.0;3|ok;940.8;4|ok,1;461.4;5|ok;-240.0;6|ok,1;-816.4;0|ok;-984.1;1|ok,1;-648.8;2|ok;36.0;3|
ok,1;709.7;4|ok;1006.7;5|ok,1;772.1;6|ok;146.5;0|ok,1;-541.7;1|ok;-959.0;2|ok,1;-889.4;3|
ok;-357.8;4|ok,1;370.6;5|ok;908.8;6|ok,1;962.4;0|ok;513.4;1|ok,1;-184.0;2|ok;-783.4;3|ok,1;-993.1;4|
ok;-692.8;5|ok,1;-18.0;6|ok;668.2;0|ok,1;1002.7;1|ok;805.8;2|ok,1;207.6;3|ok;-496.8;4|ok,1;-942.7;5|
ok;-913.3;6|ok,1;-408.8;0|ok;315.7;1|ok,1;880.3;2|ok;977.1;3|ok,1;560.8;4|ok;-126.0;5|ok,1;-747.6;6|
ok;-995.3;0|ok,1;-731.4;1|ok;-79.7;2|ok,1;621.3;3|ok;994.1;4|ok,1;844.1;5|ok;259.6;6|ok,1;-442.9;0|
ok;-922.8;1|ok,1;-933.9;2|ok;-465.1;3|ok,1;261.3;4|ok;851.6;5|ok,1;989.2;6|ok;615.1;0|ok,1;-70.3;1|
ok;-707.2;2|ok,1;-991.6;3|ok;-768.1;4|ok,1;-140.5;5|ok;574.5;6|ok,1;983.4;0|ok;870.7;1|ok,1;316.4;2|
ok;-391.6;3|ok,1;-898.8;4|ok;-951.4;5|ok,1;-516.9;6|ok;199.2;0|ok,1;814.7;1|ok;997.2;2|ok,1;655.7;3|
ok;-12.7;4|ok,1;-667.6;5|ok;-985.3;6|ok,1;-805.6;0|ok;-197.6;1|ok,1;521.2;2|ok;968.4;3|ok,1;902.3;4|
ok;372.9;5|ok,1;-341.9;6|ok;-871.0;0|ok,1;-965.6;1|ok;-563.3;2|ok,1;140.9;3|ok;781.3;4|
ok,1;1004.8;5|ok;700.8;6|ok,1;43.2;0|ok;-627.1;1|ok,1;-979.0;2|ok;-841.5;3|ok,1;-253.3;4|ok;470.8;5|
ok,1;949.9;6|ok;921.9;0|ok,1;422.3;1|ok;-282.4;2|ok,1;-846.7;3|ok;-976.1;4|ok,1;-614.9;5|ok;82.3;6|
ok,1;743.1;0|ok;1006.7;1|ok,1;742.1;2|ok;101.4;3|ok,1;-580.3;4|ok;-970.2;5|ok,1;-869.9;6|
ok;-317.7;0|ok,1;419.0;1|ok;928.5;2|ok,1;946.3;3|ok;474.1;4|ok,1;-227.9;5|ok;-812.2;6|ok,1;-988.4;0|
ok;-655.2;1|ok,1;22.0;2|ok;701.9;3|ok,1;1002.3;4|ok;778.4;5|ok,1;162.1;6|ok;-534.6;0|ok,1;-955.6;1|
ok;-896.7;2|ok,1;-366.4;3|ok;360.3;4|ok,1;900.2;5|ok;965.4;6|ok,1;525.0;0|ok;-172.9;1|ok,1;-775.8;2|
ok;-994.7;3|ok,1;-700.8;4|ok;-33.8;5|ok,1;658.2;6|ok;998.5;0|ok,1;816.7;1|ok;220.2;2|ok,1;-484.2;3|
ok;-934.3;4|ok,1;-923.4;5|ok;-419.6;6|ok,1;305.3;0|ok;875.9;1|ok,1;978.8;2|ok;573.1;3|ok,1;-118.0;4|
ok;-741.8;5|ok,1;-992.0;6|ok;-738.3;0|ok,1;-94.0;1|ok;610.1;2|ok,1;989.7;3|ok;845.4;4|ok,1;275.4;5|
ok;-431.4;6|ok,1;-917.1;0|ok;-940.8;1|ok,1;-476.9;2|ok;251.2;3|ok,1;846.2;4|ok;989.4;5|ok,1;623.1;6|
ok;-60.5;0|ok,1;-700.4;1|ok;-994.4;2|ok,1;-779.0;3|ok;-151.2;4|ok,1;563.4;5|ok;981.1;6|ok,1;876.2;0|
ok;330.1;1|ok,1;-378.0;2|ok;-893.7;3|ok,1;-956.3;4|ok;-527.2;5|ok,1;190.2;6|ok;808.3;0|ok,1;999.7;1|
ok;666.3;2|ok,1;1.6;3|ok;-658.2;4|ok,1;-985.8;5|ok;-813.8;6|ok,1;-210.8;0|ok;511.5;1|ok,1;964.3;2|
ok;901.3;3|ok,1;382.7;4|ok;-330.1;5|ok,1;-868.0;6|ok;-971.2;0|ok,1;-575.7;1|ok;134.9;2|ok,1;774.0;3|
ok;1007.4;4|ok,1;710.8;5|ok;55.5;6|ok,1;-615.5;0|ok;-976.4;1|ok,1;-845.9;2|ok;-267.6;3|ok,1;458.8;4|
ok;945.4;5|ok,1;928.4;6|ok;434.4;0|ok,1;-270.6;1|ok;-834.9;2|ok,1;-981.8;3|ok;-621.2;4|ok,1;74.2;5|
ok;734.1;6|ok,1;1003.7;0|ok;750.9;1|ok,1;112.0;2|ok;-568.6;3|ok,1;-968.9;4|ok;-871.0;5|
ok,1;-326.2;6|ok;407.7;0|ok,1;926.1;1|ok;948.2;2|ok,1;488.6;3|ok;-218.6;4|ok,1;-808.8;5|ok;-988.1;6|
ok,1;-664.9;0|ok;12.8;1|ok,1;687.8;2|ok;1003.5;3|ok,1;785.9;4|ok;170.1;5|ok,1;-523.2;6|ok;-955.5;0|
ok,1;-901.8;1|ok;-375.9;2|ok,1;353.7;3|ok;897.3;4|ok,1;966.4;5|ok;536.6;6|ok,1;-158.7;0|ok;-769.2;1|
ok,1;-995.9;2|ok;-708.3;3|ok,1;-45.9;4|ok;650.9;5|ok,1;1000.3;6|ok;822.7;0|ok,1;229.7;1|ok;-474.0;2|
ok,1;-931.0;3|ok;-924.6;4|ok,1;-432.4;5|ok;296.1;6|ok,1;867.8;0|ok;980.8;1|ok,1;580.7;2|ok;-103.6;3|
ok,1;-733.3;4|ok;-995.0;5|ok,1;-747.4;6|ok;-109.4;0|ok,1;601.3;1|ok;989.1;2|ok,1;853.6;3|ok;284.8;4|
ok,1;-418.8;5|ok;-913.6;6|ok,1;-945.5;0|ok;-486.6;1|ok,1;237.0;2|ok;839.2;3|ok,1;991.5;4|ok;632.4;5|
ok,1;-48.7;6|ok;-691.8;0|ok,1;-991.0;1|ok;-784.6;2|ok,1;-159.9;3|ok;552.0;4|ok,1;976.0;5|ok;884.5;6|
ok,1;339.9;0|ok;-372.3;1|ok,1;-887.9;2|ok;-961.8;3|ok,1;-534.7;4|ok;181.2;5|ok,1;803.7;6|
ok;1000.6;0|ok,1;675.2;1|ok;5.1;2|ok,1;-649.8;3|ok;-984.8;4|ok,1;-819.6;5|ok;-222.9;6|ok,1;500.2;0|
ok;960.0;1|ok,1;912.5;2|ok;392.0;3|ok,1;-313.4;4|ok;-866.2;5|ok,1;-974.6;6|ok;-583.9;0|ok,1;119.6;1|
ok;763.1;2|ok,1;1003.7;3|ok;719.3;4|ok,1;65.7;5|ok;-608.9;6|ok,1;-978.8;0|ok;-852.6;1|ok,1;-278.1;2|
ok;450.2;3|ok,1;937.1;4|ok;936.4;5|ok,1;443.7;6|ok;-262.4;0|ok,1;-828.0;1|ok;-984.0;2|ok,1;-633.3;3|
ok;59.2;4|ok,1;724.9;5|ok;1003.7;6|ok,1;756.0;0|ok;127.2;1|ok,1;-560.1;2|ok;-966.9;3|ok,1;-874.8;4|
ok;-337.5;5|ok,1;395.1;6|ok;918.4;0|ok,1;955.4;1|ok;495.5;2|ok,1;-204.7;3|ok;-794.5;4|ok,1;-990.4;5|
ok;-677.2;6|ok,1;1.7;0|ok;682.2;1|ok,1;1002.1;2|ok;794.3;3|ok,1;183.1;4|ok;-513.2;5|ok,1;-947.0;6|
ok;-906.0;0|ok,1;-393.0;1|ok;341.0;2|ok,1;891.7;3|ok;973.3;4|ok,1;544.5;5|ok;-148.1;6|ok,1;-762.5;0|
ok;-999.2;1|ok,1;-719.8;2|ok;-60.5;3|ok,1;641.5;4|ok;992.8;5|ok,1;830.3;6|ok;241.0;0|ok,1;-461.9;1|
ok;-928.6;2|ok,1;-929.1;3|ok;-444.0;4|ok,1;283.1;5|ok;864.2;6|ok,1;986.1;0|ok;593.3;1|ok,1;-93.6;2|
ok;-726.3;3|ok,1;-993.3;4|ok;-759.4;5|ok,1;-119.8;6|ok;590.7;0|ok,1;985.6;1|ok;859.8;2|ok,1;289.5;3|
ok;-412.2;4|ok,1;-908.5;5|ok;-945.9;6|ok,1;-499.7;0|ok;224.4;1|ok,1;832.2;2|ok;996.0;3|ok,1;642.0;4|
ok;-32.9;5|ok,1;-687.0;6|ok;-989.6;0|ok,1;-793.4;1|ok;-177.5;2|ok,1;545.2;3|ok;972.2;4|ok,1;887.6;5|
ok;348.6;6|ok,1;-360.5;0|ok;-881.2;1|ok,1;-962.6;2|ok;-543.3;3|ok,1;167.3;4|ok;795.0;5|
ok,1;1003.9;6|ok;682.3;0|ok,1;21.6;1|ok;-642.7;2|ok,1;-984.2;3|ok;NA;4|ok,1;-231.6;5|ok;489.8;6|
ok,1;957.4;0|ok;915.2;1|ok,1;400.6;2|ok;-307.0;3|ok,1;-855.8;4|ok;-975.3;5|ok,1;-593.5;6|
