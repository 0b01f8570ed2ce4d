t,a,b|0.000000,2.07975,1.95643|0.000125,1.27078,0.90480|0.000250,0.49137,0.13796|
0.000375,0.83133,0.73493|0.000500,1.72088,1.94893|0.000625,1.79682,2.19895|0.000750,0.89953,1.18596|
0.000875,0.32294,0.28804|0.001000,0.98634,0.65852|0.001125,2.06007,1.67374|0.001250,2.06558,1.88721|
0.001375,0.91976,1.07481|0.001500,0.11229,0.49243|0.001625,0.69573,1.03836|0.001750,1.86876,1.92434|
0.001875,2.08561,1.81477|0.002000,1.15235,0.75425|0.002125,0.42551,0.17644|0.002250,0.87138,0.94423|
0.002375,1.75229,2.09671|0.002500,1.73449,2.11601|0.002625,0.83795,0.98131|0.002750,0.40017,0.19902|
0.002875,1.14967,0.75767|0.003000,2.10637,1.79575|0.003125,1.90641,1.88860|0.003250,0.71950,1.01006|
0.003375,0.10183,0.50057|0.003500,0.88778,1.10864|0.003625,2.03433,1.91579|0.003750,2.05116,1.68383|
0.003875,1.00008,0.64439|0.004000,0.35705,0.25817|0.004125,0.92906,1.15568|0.004250,1.79736,2.19535|
0.004375,1.69124,1.97948|0.004500,0.79735,0.76680|0.004625,0.47747,0.15090|0.004750,1.28204,0.89447|
0.004875,2.10878,1.92906|0.005000,1.72836,1.87768|0.005125,0.55046,0.93158|0.005250,0.15359,0.49597|
0.005375,1.10442,1.16308|0.005500,2.16926,1.90226|0.005625,1.96593,1.56938|0.005750,0.82942,0.57915|
0.005875,0.30225,0.37057|0.006000,1.00818,1.34938|0.006125,1.86346,2.24311|0.006250,1.65965,1.80376|
0.006375,0.76289,0.56813|0.006500,0.54380,0.15212|0.006625,1.38016,1.06860|0.006750,2.07400,2.05640|
0.006875,1.54878,1.84000|0.007000,0.43133,0.82908|0.007125,0.25391,0.47707|0.007250,1.32816,1.21409|
0.007375,2.25986,1.89430|0.007500,1.83165,1.47571|0.007625,0.64605,0.54173|0.007750,0.27160,0.49540|
0.007875,1.11661,1.51647|0.008000,1.94082,2.23410|0.008125,1.62596,1.60076|0.008250,0.72336,0.40136|
0.008375,0.59762,0.21094|0.008500,1.45227,1.26977|0.008625,2.02175,2.16602|0.008750,1.38542,1.76125|
0.008875,0.35663,0.70120|0.009000,0.39542,0.45792|0.009125,1.54093,1.27521|0.009250,2.29664,1.89708|
0.009375,1.65763,1.40390|0.009500,0.46929,0.53277|0.009625,0.28121,0.62097|0.009750,1.26085,1.64275|
0.009875,2.02402,2.17597|0.010000,1.58338,1.39033|0.010125,0.66790,0.27697|0.010250,0.63529,0.32133|
0.010375,1.50360,1.48432|0.010500,1.95776,2.24200|0.010625,1.24145,1.64356|0.010750,0.33253,0.56023|
0.010875,0.55914,0.45010|0.011000,1.72065,1.35666|0.011125,2.27899,1.91753|0.011250,1.45186,1.34272|
0.011375,0.31324,0.53158|0.011500,0.33630,0.73364|0.011625,1.43346,1.72611|0.011750,2.10324,2.08125|
0.011875,1.51428,1.19472|0.012000,0.59383,0.20591|0.012125,0.66166,0.47236|0.012250,1.54993,1.69272|
0.012375,1.89721,2.27276|0.012500,1.13507,1.48262|0.012625,0.34492,0.41191|0.012750,0.72982,0.47058|
0.012875,1.86091,1.46294|0.013000,2.20510,1.94593|0.013125,1.23407,1.29285|0.013250,0.19327,0.53175|
0.013375,0.44283,0.82804|0.013500,1.62287,1.77551|0.013625,2.15723,1.96971|0.013750,1.41158,1.02129|
0.013875,0.50380,0.18814|0.014000,0.68509,0.65760|0.014125,1.59600,1.88118|0.014250,1.84894,2.24863|
0.014375,1.05650,1.28795|0.014500,0.38549,0.27988|0.014625,0.89195,0.53181|0.014750,1.95472,1.59428|
0.014875,2.08931,1.97581|0.015000,1.01566,1.23166|0.015125,0.12336,0.52069|0.015250,0.60228,0.89819|
0.015375,1.81781,1.79972|0.015500,2.17399,1.85806|0.015625,1.27394,0.88612|0.015750,0.40937,0.21704|
0.015875,0.72118,0.85877|0.016000,1.65379,2.02971|0.016125,1.81925,2.16878|0.016250,0.99981,1.06908|
0.016375,0.43582,0.17912|0.016500,1.03111,0.63300|0.016625,2.00479,1.74365|0.016750,1.94579,1.99770|
0.016875,0.82270,1.15704|0.017000,0.10790,0.49378|0.017125,0.79389,0.95192|0.017250,1.99329,1.80942|
0.017375,2.14183,1.75253|0.017500,1.10335,0.78465|0.017625,0.31543,0.28478|0.017750,0.77635,1.05708|
0.017875,1.73093,2.12911|0.018000,1.80261,2.03775|0.018125,0.95125,0.84942|0.018250,0.48069,0.12018|
0.018375,1.14352,0.77912|0.018500,2.01354,1.89909|0.018625,1.78530,1.99631|0.018750,0.65962,1.05604|
0.018875,0.15238,0.45432|0.019000,1.01228,0.99797|0.019125,2.13581,1.82065|0.019250,2.05656,1.66657|
0.019375,0.91326,0.71911|0.019500,0.24053,0.37460|0.019625,0.86218,1.23754|0.019750,1.82489,2.17883|
0.019875,1.79071,1.86542|0.020000,0.90188,0.64579|0.020125,0.51675,0.11563|0.020250,1.22783,0.96379|
0.020375,1.99549,2.04562|0.020500,1.62712,1.96386|0.020625,0.54295,0.93003|0.020750,0.24391,0.40642|
0.020875,1.23204,1.05221|0.021000,2.23312,1.84608|0.021125,1.92251,1.60058|0.021250,0.71504,0.67861|
0.021375,0.20016,0.47594|0.021500,0.98882,1.38533|0.021625,1.93603,2.17310|0.021750,1.77298,1.67634|
0.021875,0.83921,0.47917|0.022000,0.53590,0.16811|0.022125,1.29219,1.17561|0.022250,1.96389,2.17075|
0.022375,1.48826,1.88316|0.022500,0.47253,0.77568|0.022625,0.37259,0.36489|0.022750,1.43512,1.12378|
0.022875,2.27508,1.88370|0.023000,1.74413,1.54786|0.023125,0.52049,0.65328|0.023250,0.19871,0.57468|
0.023375,1.14707,1.49962|0.023500,2.04879,2.12785|0.023625,1.73156,1.48285|0.023750,0.75541,0.35627|
0.023875,0.54054,0.27140|0.024000,1.34730,1.39487|0.024125,1.92775,2.25866|0.024250,1.37132,1.75676|
0.024375,0.44207,0.60713|0.024500,0.52060,0.34236|0.024625,1.60910,1.22232|0.024750,2.26164,1.93593|
0.024875,1.54061,1.50224|0.025000,0.35596,0.63141|0.025125,0.25473,0.65634|0.025250,1.33909,1.58024|
0.025375,2.14641,2.05354|0.025500,1.65884,1.30108|0.025625,0.65175,0.28375|0.025750,0.54329,0.42253|
0.025875,1.40049,1.60650|0.026000,1.90108,2.29813|0.026125,1.28161,1.58720|0.026250,0.44407,0.43831|
0.026375,0.66693,0.35518|0.026500,1.74188,1.35009|0.026625,2.19708,1.99523|0.026750,1.32796,1.45267|
0.026875,0.23165,0.60269|0.027000,0.36393,0.71928|0.027125,1.54679,1.62932|0.027250,2.21432,1.96579|
0.027375,1.54418,1.14563|0.027500,0.53120,0.26148|0.027625,0.55284,0.59486|0.027750,1.46346,1.79256|
0.027875,1.88931,2.27776|0.028000,1.21773,1.38406|0.028125,0.46483,0.29167|0.028250,0.79933,0.41523|
0.028375,1.83302,1.50692|0.028500,2.09476,2.05294|0.028625,1.11752,1.39004|0.028750,0.15834,0.56143|
0.028875,0.52003,0.76576|0.029000,1.75219,1.66181|0.029125,2.23930,1.88390|0.029250,1.39132,1.02489|
0.029375,0.40627,0.27960|0.029500,0.57837,0.78023|0.029625,1.54610,1.94048|0.029750,1.89227,2.20136|
0.029875,1.16236,1.16178|0.030000,0.48315,0.17712|0.030125,0.91395,0.52163|0.030250,1.88200,1.67837|
0.030375,1.96842,2.09278|0.030500,0.93176,1.30152|0.030625,0.14028,0.49974|0.030750,0.71430,0.80006|
0.030875,1.93787,1.69266|0.031000,2.21022,1.81078|0.031125,1.20887,0.93253|0.031250,0.29222,0.33065|
0.031375,0.63500,0.96050|0.031500,1.65297,2.04274|0.031625,1.90473,2.07563|0.031750,1.11093,0.94109|
0.031875,0.49898,0.11214|0.032000,1.00324,0.67430|0.032125,1.90113,1.85546|0.032250,1.83305,2.10317|
0.032375,0.77959,1.18176|0.032500,0.17872,0.42531|0.032625,0.92437,0.83888|0.032750,2.08416,1.72990|
0.032875,2.12796,1.75771|0.033000,1.00146,0.87001|0.033125,0.20073,0.40060|0.033250,0.72662,1.12114|
0.033375,1.78066,2.09249|0.033500,1.91533,1.91616|0.033625,1.04609,0.73941|0.033750,0.49784,0.10408|
0.033875,1.07305,0.86645|0.034000,1.90138,2.02038|0.034125,1.70241,2.07079|0.034250,0.66968,1.03013|
0.034375,0.25895,0.35139|0.034500,1.13243,0.89168|0.034625,2.18216,1.78623|0.034750,1.99608,1.71822|
0.034875,0.79077,0.82688|0.035000,0.14487,0.47180|0.035125,0.86065,1.25410|0.035250,1.91755,2.09321|
0.035375,1.90677,1.74006|0.035500,0.96061,0.57522|0.035625,,OVER|0.035750,1.12931,1.07994|
0.035875,1.89141,2.15955|0.036000,1.58978,1.99052|0.036125,0.60308,0.85481|0.036250,0.36978,0.28691|
0.036375,1.32615,0.97525|0.036500,2.22646,1.85652|0.036625,1.82165,1.68767|0.036750,0.59338,0.78857|
0.036875,0.14369,0.53726|0.037000,1.03773,1.35298|0.037125,2.05428,2.06089|0.037250,1.86863,1.56649|
0.037375,0.84786,0.45470|
