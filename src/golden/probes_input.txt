Time (s),CH1,CH2|0.000000,2.08890,1.94809|0.000125,1.28199,0.89260|0.000250,0.50051,0.12701|
0.000375,0.84130,0.72482|0.000500,1.73188,1.94068|0.000625,1.80877,2.18819|0.000750,0.90721,1.17627|
0.000875,0.33505,0.28060|0.001000,0.99567,0.64792|0.001125,2.06902,1.66426|0.001250,2.07436,1.87777|
0.001375,0.93082,1.06333|0.001500,0.12228,0.48370|0.001625,0.70428,1.02822|0.001750,1.88051,1.91578|
0.001875,2.09603,1.80591|0.002000,1.16139,0.74347|0.002125,0.43519,0.16627|0.002250,0.88289,0.93330|
0.002375,1.76242,2.08907|0.002500,1.74476,2.10551|0.002625,0.84867,0.96792|0.002750,0.40976,0.19218|
0.002875,1.15678,0.74614|0.003000,2.11624,1.78611|0.003125,1.91519,1.87981|0.003250,0.72812,1.00274|
0.003375,0.11372,0.49317|0.003500,0.89816,1.09786|0.003625,2.04485,1.90581|0.003750,2.06184,1.67285|
0.003875,1.01111,0.63425|0.004000,0.36619,0.24695|0.004125,0.94028,1.14321|0.004250,1.80712,2.18802|
0.004375,1.70238,1.97095|0.004500,0.80557,0.75465|0.004625,0.48736,0.14091|0.004750,1.28951,0.88541|
0.004875,2.11936,1.91861|0.005000,1.73759,1.86772|0.005125,0.56376,0.92281|0.005250,0.16229,0.48606|
0.005375,1.11230,1.15391|0.005500,2.18084,1.89345|0.005625,1.97459,1.55762|0.005750,0.83990,0.56560|
0.005875,0.31157,0.35974|0.006000,1.01642,1.34214|0.006125,1.87231,2.23263|0.006250,1.66881,1.79420|
0.006375,0.77334,0.55911|0.006500,0.55423,0.14287|0.006625,1.39208,1.05914|0.006750,2.08445,2.04745|
0.006875,1.55995,1.82756|0.007000,0.43815,0.81900|0.007125,0.26289,0.46699|0.007250,1.33918,1.20310|
0.007375,2.27165,1.88296|0.007500,1.84232,1.46591|0.007625,0.65746,0.53365|0.007750,0.28230,0.48500|
0.007875,1.12743,1.50658|0.008000,1.95008,2.22285|0.008125,1.63760,1.59087|0.008250,0.73362,0.39045|
0.008375,0.60938,0.20052|0.008500,1.46329,1.25997|0.008625,2.03010,2.15723|0.008750,1.39295,1.75236|
0.008875,0.36875,0.69021|0.009000,0.40367,0.44791|0.009125,1.54934,1.26528|0.009250,2.30645,1.88912|
0.009375,1.66799,1.39245|0.009500,0.48099,0.52191|0.009625,0.28981,0.61092|0.009750,1.27003,1.63251|
0.009875,2.03261,2.16379|0.010000,1.59402,1.38020|0.010125,0.67745,0.26764|0.010250,0.64516,0.31140|
0.010375,1.51490,1.47342|0.010500,1.96590,2.23356|0.010625,1.25438,1.63061|0.010750,0.34328,0.54844|
0.010875,0.57093,0.43907|0.011000,1.73063,1.34711|0.011125,2.28667,1.90743|0.011250,1.46325,1.33520|
0.011375,0.32209,0.52324|0.011500,0.34745,0.72433|0.011625,1.44548,1.71674|0.011750,2.11405,2.07086|
0.011875,1.52412,1.18413|0.012000,0.60415,0.19646|0.012125,0.66928,0.46239|0.012250,1.56084,1.68169|
0.012375,1.90524,2.26209|0.012500,1.14554,1.47298|0.012625,0.35787,0.40244|0.012750,0.74124,0.45930|
0.012875,1.87147,1.45381|0.013000,2.21339,1.93804|0.013125,1.24400,1.28186|0.013250,0.20083,0.52269|
0.013375,0.45401,0.81707|0.013500,1.63429,1.76711|0.013625,2.16908,1.95855|0.013750,1.42277,1.01310|
0.013875,0.51625,0.17777|0.014000,0.69508,0.65002|0.014125,1.60602,1.86986|0.014250,1.86077,2.23943|
0.014375,1.06283,1.27586|0.014500,0.39393,0.27091|0.014625,0.90206,0.51826|0.014750,1.96458,1.58413|
0.014875,2.09894,1.96895|0.015000,1.02670,1.22393|0.015125,0.13442,0.51220|0.015250,0.60983,0.88934|
0.015375,1.82562,1.78856|0.015500,2.18189,1.84682|0.015625,1.28242,0.87464|0.015750,0.41789,0.20762|
0.015875,0.72991,0.84938|0.016000,1.66547,2.01959|0.016125,1.82976,2.16025|0.016250,1.00806,1.05809|
0.016375,0.44456,0.16852|0.016500,1.03884,0.62138|0.016625,2.01441,1.73336|0.016750,1.95408,1.98993|
0.016875,0.83092,1.14583|0.017000,0.11808,0.48378|0.017125,0.80620,0.94137|0.017250,2.00388,1.79965|
0.017375,2.15000,1.74225|0.017500,1.11296,0.77525|0.017625,0.32317,0.27504|0.017750,0.78572,1.04536|
0.017875,1.74078,2.12044|0.018000,1.81087,2.02674|0.018125,0.96194,0.83951|0.018250,0.49191,0.11071|
0.018375,1.15295,0.76964|0.018500,2.02514,1.88939|0.018625,1.79599,1.98616|0.018750,0.67025,1.04773|
0.018875,0.16266,0.44322|0.019000,1.02417,0.98677|0.019125,2.14846,1.81480|0.019250,2.06562,1.65738|
0.019375,0.92471,0.70877|0.019500,0.25157,0.36677|0.019625,0.87236,1.22759|0.019750,1.83633,2.16890|
0.019875,1.80200,1.85702|0.020000,0.91106,0.63721|0.020125,0.52601,0.10673|0.020250,1.23703,0.95319|
0.020375,2.00898,2.03852|0.020500,1.63962,1.95040|0.020625,0.55255,0.91835|0.020750,0.25705,0.39628|
0.020875,1.24198,1.04189|0.021000,2.24169,1.83640|0.021125,1.93194,1.58927|0.021250,0.72492,0.67059|
0.021375,0.20721,0.46598|0.021500,0.99745,1.37826|0.021625,1.94562,2.16293|0.021750,1.78510,1.66635|
0.021875,0.84730,0.46773|0.022000,0.54590,0.16058|0.022125,1.30482,1.16491|0.022250,1.97269,2.16308|
0.022375,1.49576,1.87359|0.022500,0.48100,0.76506|0.022625,0.38241,0.35347|0.022750,1.44641,1.11323|
0.022875,2.28514,1.87403|0.023000,1.75523,1.53893|0.023125,0.53283,0.64302|0.023250,0.20993,0.56346|
0.023375,1.15793,1.49221|0.023500,2.05820,2.11765|0.023625,1.74193,1.46947|0.023750,0.76506,0.34725|
0.023875,0.55162,0.26416|0.024000,1.35727,1.38294|0.024125,1.93645,2.25013|0.024250,1.38043,1.74917|
0.024375,0.45097,0.59373|0.024500,0.52805,0.33367|0.024625,1.61852,1.21020|0.024750,2.26948,1.92677|
0.024875,1.55233,1.49321|0.025000,0.36870,0.62301|0.025125,0.26483,0.64659|0.025250,1.35059,1.57114|
0.025375,2.15779,2.04204|0.025500,1.66781,1.29105|0.025625,0.65996,0.27511|0.025750,0.55414,0.41174|
0.025875,1.41007,1.59864|0.026000,1.91266,2.28695|0.026125,1.29211,1.58080|0.026250,0.45379,0.42962|
0.026375,0.67708,0.34556|0.026500,1.75059,1.34050|0.026625,2.20710,1.98699|0.026750,1.33764,1.44412|
0.026875,0.24288,0.59394|0.027000,0.37349,0.70930|0.027125,1.55606,1.62034|0.027250,2.22398,1.95628|
0.027375,1.55452,1.13471|0.027500,0.54049,0.24912|0.027625,0.56118,0.58553|0.027750,1.47477,1.78357|
0.027875,1.89901,2.26599|0.028000,1.22761,1.37439|0.028125,0.47416,0.27891|0.028250,0.81019,0.40220|
0.028375,1.84266,1.49651|0.028500,2.10287,2.04193|0.028625,1.12863,1.37835|0.028750,0.16650,0.54858|
0.028875,0.52962,0.75340|0.029000,1.76216,1.65277|0.029125,2.24969,1.87394|0.029250,1.40354,1.01542|
0.029375,0.41567,0.26997|0.029500,0.58709,0.76939|0.029625,1.55700,1.93211|0.029750,1.90273,2.18953|
0.029875,1.17159,1.15157|0.030000,0.49448,0.16641|0.030125,0.92347,0.51059|0.030250,1.89331,1.66864|
0.030375,1.97820,2.08104|0.030500,0.94131,1.28854|0.030625,0.15002,0.48891|0.030750,0.72162,0.79075|
0.030875,1.94738,1.68097|0.031000,2.22001,1.80175|0.031125,1.21758,0.92500|0.031250,0.30189,0.32017|
0.031375,0.64371,0.95086|0.031500,1.66367,2.03243|0.031625,1.91355,2.06479|0.031750,1.11987,0.92996|
0.031875,0.50688,0.10254|0.032000,1.01279,0.66480|0.032125,1.91249,1.84479|0.032250,1.84497,2.09143|
0.032375,0.79102,1.17150|0.032500,0.18869,0.41305|0.032625,0.93356,0.82900|0.032750,2.09545,1.72323|
0.032875,2.13717,1.74881|0.033000,1.01230,0.86219|0.033125,0.21112,0.38927|0.033250,0.73828,1.11095|
0.033375,1.79073,2.08005|0.033500,1.92403,1.90883|0.033625,1.05527,0.73018|0.033750,0.50849,0.09447|
0.033875,1.08205,0.85537|0.034000,1.91162,2.01133|0.034125,1.71158,2.06227|0.034250,0.68185,1.01994|
0.034375,0.26862,0.33941|0.034500,1.14590,0.88216|0.034625,2.19406,1.77488|0.034750,2.00296,1.70874|
0.034875,0.80198,0.81574|0.035000,0.15662,0.46279|0.035125,0.87370,1.24426|0.035250,1.92958,2.08482|
0.035375,1.91591,1.73292|0.035500,0.96951,0.56601|0.035625,0.49227,0.14203|0.035750,1.13800,1.07081|
0.035875,1.90359,2.14710|0.036000,1.59732,1.97876|0.036125,0.61328,0.84275|0.036250,0.37835,0.27660|
0.036375,1.33609,0.96306|0.036500,2.23794,1.84568|0.036625,1.83110,1.67741|0.036750,0.60200,0.77660|
0.036875,0.15246,0.52698|0.037000,1.04855,1.34473|0.037125,2.06479,2.05100|0.037250,1.87810,1.55519|
0.037375,0.85786,0.44491|0.039000,2.18050,1.99870|0.039125,1.80097,1.39932|0.039250,0.72536,0.37301|
0.039375,0.45197,0.37261|0.039500,1.25665,1.50037|0.039625,1.90448,2.28634|0.039750,1.43971,1.67467|
0.039875,0.56741,0.47069|0.040000,0.61820,0.24908|0.040125,1.61959,1.22630|0.040250,2.17660,2.02045|
0.040375,1.42797,1.60102|0.040500,0.30396,0.67613|0.040625,0.31237,0.60847|0.040750,1.47063,1.46326|
0.040875,2.26045,1.93947|0.041000,1.67804,1.26473|0.041125,0.57864,0.34563|0.041250,0.44326,0.53272|
0.041375,1.33889,1.68342|0.041500,1.92878,2.27091|0.041625,1.38802,1.46602|0.041750,0.56440,0.30939|
0.041875,0.72331,0.30898|0.042000,1.70542,1.40142|0.042125,2.09268,2.09891|0.042250,1.23271,1.53245|
0.042375,0.22602,0.59938|0.042500,0.46702,0.62805|0.042625,1.68371,1.50514|0.042750,2.28954,1.88905|
0.042875,1.51628,1.15977|0.043000,0.43183,0.35515|0.043125,0.45903,0.69883|0.043250,1.44607,1.82771|
0.043375,1.96186,2.19927|0.043500,1.33837,1.24496|0.043625,0.55582,0.18877|0.043750,0.80990,0.41723|
0.043875,1.75662,1.59508|0.044000,1.98683,2.15644|0.044125,1.06112,1.43108|0.044250,0.20722,0.50487|
0.044375,0.65158,0.64766|0.044500,1.87446,1.55529|0.044625,2.26593,1.85148|0.044750,1.31711,1.08073|
0.044875,0.29648,0.38552|0.045000,0.51357,0.85582|0.045125,1.57881,1.92414|0.045250,2.00141,2.08646|
0.045375,1.27930,1.02729|0.045500,0.53764,0.11836|0.045625,0.87604,0.57252|0.045750,1.78621,1.78829|
0.045875,1.87832,2.17470|0.046000,0.92175,1.29607|0.046125,0.23412,0.40397|0.046250,0.85081,0.67705|
0.046375,2.02157,1.62155|0.046500,2.18492,1.82665|0.046625,1.10428,1.02185|0.046750,0.19236,0.43122|
0.046875,0.61440,0.99604|0.047000,1.73395,1.97414|0.047125,2.03242,1.94024|0.047250,1.19986,0.83064|
0.047375,0.50278,0.10654|0.047500,0.93035,0.76628|0.047625,1.80181,1.96618|0.047750,1.77683,2.14729|
0.047875,0.82092,1.12395|0.048000,0.30130,0.30090|0.048125,1.04656,0.73313|0.048250,2.12120,1.70530|
0.048375,2.05863,1.81660|0.048500,0.88508,0.97181|0.048625,0.12981,0.46971|0.048750,0.76066,1.10674|
0.048875,1.89478,1.98560|0.049000,2.03455,1.78680|0.049125,1.09351,0.67627|0.049250,0.45324,0.14879|
0.049375,0.97767,0.97645|0.049500,1.81827,2.11282|0.049625,1.69470,2.06744|0.049750,0.75698,0.92536|
0.049875,0.38982,0.22031|0.050000,1.22314,0.82179|0.050125,2.16814,1.81032|0.050250,1.89296,1.80745|
0.050375,0.68540,0.91748|0.050500,0.12138,0.50096|0.050625,0.94548,1.18910|0.050750,2.05232,1.96815|
0.050875,2.00183,1.63467|0.051000,0.95757,0.56225|0.051125,0.40265,0.23519|0.051250,1.03288,1.19306|
0.051375,1.84423,2.21198|0.051500,1.63181,1.93374|0.051625,0.71790,0.72176|0.051750,0.48525,0.17477|
0.051875,1.36661,0.95037|0.052000,2.16827,1.92478|0.052125,1.70732,1.78791|0.052250,0.51370,0.85225|
0.052375,0.16711,0.51937|0.052500,1.16096,1.24842|0.052625,2.18252,1.93807|0.052750,1.91948,1.50268|
0.052875,0.79992,0.48941|0.053000,0.36028,0.35630|0.053125,1.10327,1.39561|0.053250,1.88519,2.25786|
0.053375,1.58444,1.75840|0.053500,0.69372,0.52580|0.053625,0.57331,0.17541|0.053750,1.47704,1.11482|
0.053875,2.12790,2.03813|0.054000,1.51794,1.74903|0.054125,0.38449,0.76626|0.054250,0.26843,0.51985|
0.054375,1.38164,1.30125|0.054500,2.27200,1.90809|0.054625,1.79050,1.39232|0.054750,0.62823,0.45763|
0.054875,0.33845,0.49280|0.055000,1.20339,1.57161|0.055125,1.94311,2.24975|0.055250,1.54669,1.55303|
0.055375,0.66846,0.35825|0.055500,0.64836,0.23061|0.055625,1.55548,1.30949|0.055750,2.06143,2.13715|
0.055875,1.33655,1.67459|0.056000,0.30948,0.66034|0.056125,0.41768,0.51343|0.056250,1.59645,1.35635|
0.056375,2.30763,1.89138|0.056500,1.62008,1.30679|0.056625,0.46161,0.45239|0.056750,0.34744,0.63803|
0.056875,1.33179,1.70556|0.057000,2.01000,2.18753|0.057125,1.49915,1.33802|0.057250,0.63071,0.23356|
0.057375,0.70448,0.34136|0.057500,1.60817,1.51485|0.057625,1.98004,2.21061|0.057750,1.18275,1.56568|
0.057875,0.28375,0.53534|0.058000,0.59365,0.51191|0.058125,1.78273,1.42376|0.058250,2.28781,1.88827|
0.058375,1.41893,1.24045|0.058500,0.31001,0.46629|0.058625,0.40010,0.77074|0.058750,1.48864,1.79843|
0.058875,2.07516,2.08605|0.059000,1.43460,1.12822|0.059125,0.57923,0.16217|0.059250,0.74480,0.49538|
0.059375,1.64741,1.71998|0.059500,1.89896,2.23672|0.059625,1.06216,1.41370|0.059750,0.30416,0.40045|
0.059875,0.77514,0.53741|0.060000,1.93160,1.51248|0.060125,2.21332,1.89852|0.060250,1.19853,1.18427|
0.060375,0.19625,0.48142|0.060500,0.50548,0.88073|0.060625,1.66746,1.84802|0.060750,2.11870,1.96235|
0.060875,1.34345,0.94683|0.061000,0.50950,0.14462|0.061125,0.78006,0.68255|0.061250,1.68176,1.90593|
0.061375,1.83244,2.21171|0.061500,0.97414,1.22643|0.061625,0.35299,0.27983|0.061750,0.95082,0.59238|
0.061875,2.02614,1.62624|0.062000,2.09311,1.91302|0.062125,0.97776,1.12969|0.062250,0.12428,0.49293|
0.062375,0.65590,0.96871|0.062500,1.85249,1.86749|0.062625,2.13282,1.83040|0.062750,1.21751,0.79863|
0.062875,0.43020,0.17663|0.063000,0.81987,0.88892|0.063125,1.72340,2.05732|0.063250,1.78247,2.13541|
0.063375,0.91214,1.01602|0.063500,0.41770,0.18307|0.063625,1.10482,0.68817|0.063750,2.07681,1.75927|
0.063875,1.93996,1.92397|0.064000,0.77850,1.06229|0.064125,0.11379,0.48581|0.064250,0.84839,1.03177|
0.064375,2.02351,1.87004|0.064500,2.09951,1.70776|0.064625,1.06127,0.69281|0.064750,0.35350,0.24841|
0.064875,0.87580,1.09627|0.065000,1.77938,2.15957|0.065125,1.74786,2.00298|0.065250,0.86909,0.79961|
0.065375,0.48140,0.12806|0.065500,1.23119,0.83037|0.065625,2.08354,1.90066|0.065750,1.77149,1.91749|
0.065875,0.61146,0.97776|0.066000,0.15447,0.46723|0.066125,1.06632,1.08731|0.066250,2.16435,1.86395|
0.066375,2.01924,1.60181|0.066500,0.88224,0.62287|0.066625,0.28688,0.35227|0.066750,0.95779,1.28916|
0.066875,1.85382,2.20855|0.067000,1.72313,1.82972|0.067125,0.83016,0.59767|0.067250,0.53818,0.12602|
0.067375,1.32678,1.00710|0.067500,2.05880,2.03754|0.067625,1.60010,1.88088|0.067750,0.48479,0.86176|
0.067875,0.24970,0.43878|0.068000,1.28866,1.13749|0.068125,2.25960,1.86620|0.068250,1.88725,1.51775|
0.068375,0.68966,0.58540|0.068500,0.25238,0.47013|0.068625,1.06859,1.44905|0.068750,1.94586,2.20419|
0.068875,1.69757,1.63279|0.069000,0.78039,0.42815|0.069125,0.57912,0.17681|0.069250,1.39759,1.21024|
0.069375,2.01441,2.15741|0.069500,1.44241,1.80734|0.069625,0.41303,0.72873|0.069750,0.38722,0.40921|
0.069875,1.49823,1.20197|0.070000,2.30190,1.88295|0.070125,1.71306,1.45280|0.070250,0.50694,0.56738|
0.070375,0.25668,0.58451|0.070500,1.21718,1.57556|0.070625,2.04216,2.15283|0.070750,1.65467,1.42810|
0.070875,0.71628,0.30131|0.071000,0.60691,0.28265|0.071125,1.45285,1.42718|0.071250,1.96035,2.24032|
0.071375,1.30816,1.68745|0.071500,0.38341,0.57473|0.071625,0.54337,0.39713|0.071750,1.68156,1.28868|
0.071875,2.28595,1.91257|0.072000,1.51182,1.39986|0.072125,0.34542,0.55876|0.072250,0.30767,0.68682|
0.072375,1.39598,1.65861|0.072500,2.12820,2.06796|0.072625,1.58514,1.23635|0.072750,0.62921,0.22442|
0.072875,0.62277,0.43121|0.073000,1.49882,1.63858|0.073125,1.91234,2.27404|0.073250,1.20623,1.52612|
0.073375,0.39183,0.41959|0.073500,0.70619,0.41155|0.073625,1.81967,1.40258|0.073750,2.21890,1.95265|
0.073875,1.29180,1.34763|0.074000,0.22160,0.54827|0.074125,0.41324,0.77294|0.074250,1.59234,1.70771|
0.074375,2.18871,1.96368|0.074500,1.47929,1.06820|0.074625,0.52871,0.20179|0.074750,0.63958,0.61271|
0.074875,1.55130,1.82808|0.075000,1.87798,2.25747|0.075125,1.13275,1.32750|0.075250,0.42210,0.27875|
0.075375,0.85953,0.46915|0.075500,1.91451,1.54191|0.075625,2.11070,1.99646|0.075750,1.07664,1.28693|
0.075875,0.14579,0.52460|0.076000,0.56890,0.83340|0.076125,1.79161,1.73785|0.076250,2.21299,1.86142|
0.076375,1.34100,0.93526|0.076500,0.42381,0.22594|0.076625,0.67195,0.80723|0.076750,1.61890,1.98080|
0.076875,1.86061,2.17861|0.077000,1.07347,1.10604|0.077125,0.46011,0.16866|0.077250,0.98857,0.57039|
0.077375,1.96670,1.69891|0.077500,1.97300,2.02714|0.077625,0.88345,1.20866|0.077750,0.12792,0.48887|
0.077875,0.76003,0.88064|0.078000,1.97635,1.75443|0.078125,2.18487,1.77027|0.078250,1.16572,0.83666|
0.078375,0.31782,0.28710|0.078500,0.72474,1.00053|0.078625,1.70487,2.08434|0.078750,1.85429,2.05284|
0.078875,1.02604,0.88578|0.079000,0.49530,0.10616|0.079125,1.09327,0.71510|0.079250,1.98340,1.86439|
0.079375,1.82182,2.03150|0.079500,0.72293,1.10294|0.079625,0.16508,0.43581|0.079750,0.97518,0.92552|
0.079875,2.12276,1.77714|0.080000,2.10202,1.69553|0.080125,0.96921,0.77085|0.080250,0.23808,0.36906|
0.080375,0.81278,1.17232|0.080500,1.81210,2.13481|0.080625,1.85046,1.88872|0.080750,0.97127,0.68230|
0.080875,0.51617,0.09761|0.081000,1.17396,0.90428|0.081125,1.97310,2.02025|0.081250,1.67476,2.00147|
0.081375,0.60536,0.96676|0.081500,0.25043,0.37501|0.081625,1.19252,0.97413|0.081750,2.22234,1.81163|
0.081875,1.97140,1.64115|0.082000,0.76285,0.72534|0.082125,0.18795,0.45919|0.082250,0.94021,1.31813|
0.082375,1.93455,2.13721|0.082500,1.83844,1.70191|0.082625,0.89994,0.51352|0.082750,0.52221,0.14392|
0.082875,1.23681,1.11521|0.083000,1.94891,2.15424|0.083125,1.54380,1.92326|0.083250,0.53264,0.80450|
0.083375,0.37358,0.32366|0.083500,1.39564,1.05103|0.083625,2.26910,1.86217|0.083750,1.79884,1.59515|
0.083875,0.56800,0.69496|0.084000,0.18467,0.54485|0.084125,1.10552,1.43029|0.084250,2.05583,2.09717|
0.084375,1.79847,1.51563|0.084500,0.80596,0.38689|0.084625,0.51783,0.24444|0.084750,1.29158,1.33661|
0.084875,1.92361,2.24755|0.085000,1.43711,1.79737|0.085125,0.49880,0.62670|0.085250,0.50816,0.29582|
0.085375,1.56379,1.15092|0.085500,2.25963,1.92460|0.085625,1.59724,1.55415|0.085750,0.39751,0.66535|
0.085875,0.23397,0.61563|0.086000,1.30135,1.50721|0.086125,2.16349,2.03011|0.086250,1.72575,1.34043|
0.086375,0.69070,0.31341|0.086500,0.51080,0.38522|0.086625,1.34643,1.54651|0.086750,1.91109,2.29029|
0.086875,1.35379,1.62648|0.087000,0.49344,0.45240|0.087125,0.64706,0.30446|0.087250,1.69661,1.28948|
0.087375,2.20346,1.99661|
