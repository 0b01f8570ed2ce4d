-0.001,-0.001|0.158,0.073|0.307,0.138|0.453,0.211|0.588,0.280|0.706,0.343|0.800,0.401|0.800,0.465|
0.800,0.507|0.800,0.559|0.800,0.598|0.800,0.628|0.800,0.661|0.800,0.678|0.800,0.693|0.705,0.700|
0.589,0.701|0.452,0.691|0.308,0.678|0.157,0.654|-0.002,0.623|-0.155,0.587|-0.308,0.547|-0.454,0.499|
-0.586,0.446|-0.706,0.387|-0.811,0.328|-0.891,0.264|-0.954,0.194|-0.987,0.124|-1.002,0.055|
-0.989,-0.015|-0.953,-0.089|-0.892,-0.157|-0.806,-0.226|-0.703,-0.293|-0.591,-0.360|-0.454,-0.415|
-0.312,-0.471|-0.159,-0.523|-0.003,-0.563|0.157,-0.600|0.307,-0.600|0.456,-0.600|0.589,-0.600|
0.710,-0.600|0.800,-0.600|0.800,-0.600|0.800,-0.600|0.800,-0.600|0.800,-0.600|0.800,-0.600|
0.800,-0.581|0.800,-0.532|0.800,-0.490|0.708,-0.432|0.589,-0.376|0.456,-0.311|0.310,-0.246|
0.152,-0.179|-0.001,-0.112|-0.158,-0.038|-0.305,0.033|-0.454,0.106|-0.588,0.174|-0.710,0.245|
-0.811,0.305|-0.892,0.370|-0.945,0.429|-0.987,0.483|-1.003,0.530|-0.986,0.575|-0.951,0.614|
-0.891,0.646|-0.807,0.672|-0.710,0.687|-0.585,0.699|-0.455,0.702|-0.310,0.697|-0.155,0.684|
0.003,0.668|0.157,0.639|0.309,0.606|0.452,0.569|0.587,0.524|0.706,0.479|0.800,0.417|0.800,0.360|
0.800,0.301|0.800,0.235|0.800,0.167|0.800,0.093|0.800,0.020|0.800,-0.049|0.800,-0.125|0.706,-0.187|
0.588,-0.260|0.454,-0.324|0.308,-0.383|0.155,-0.440|-0.002,-0.495|-0.155,-0.542|-0.310,-0.584|
-0.457,-0.600|-0.588,-0.600|-0.711,-0.600|-0.806,-0.600|-0.888,-0.600|-0.953,-0.600|-0.988,-0.600|
-1.000,-0.600|-0.989,-0.600|-0.951,-0.600|-0.889,-0.600|-0.807,-0.561|-0.709,-0.516|-0.589,-0.468|
-0.454,-0.409|-0.312,-0.348|-0.158,-0.283|0.002,-0.217|0.155,-0.143|0.305,-0.072|0.453,-0.004|
0.589,0.062|0.711,0.134|0.800,0.203|0.800,0.270|0.800,0.333|0.800,0.400|0.800,0.456|0.800,0.504|
0.800,0.555|0.800,0.595|0.800,0.634|0.707,0.655|0.586,0.674|0.454,0.694|0.308,0.700|0.155,0.698|
-0.003,0.692|-0.156,0.676|-0.312,0.653|-0.457,0.631|-0.590,0.591|-0.705,0.545|-0.812,0.502|
-0.891,0.450|-0.951,0.397|-0.990,0.331|-1.000,0.270|-0.988,0.197|-0.952,0.137|-0.889,0.061|
-0.812,-0.011|-0.709,-0.079|-0.587,-0.154|-0.453,-0.226|-0.310,-0.284|-0.154,-0.351|0.005,-0.412|
0.155,-0.469|0.310,-0.518|0.455,-0.565|0.585,-0.600|0.705,-0.600|0.800,-0.600|0.800,-0.600|
0.800,-0.600|0.800,-0.600|0.800,-0.600|0.800,-0.600|0.800,-0.600|0.800,-0.600|0.800,-0.600|
0.702,-0.580|0.589,-0.541|0.452,-0.489|0.308,-0.443|0.155,-0.379|0.004,-0.317|-0.156,-0.252|
-0.308,-0.183|-0.452,-0.111|-0.592,-0.045|-0.707,0.028|-0.810,0.096|-0.892,0.166|-0.949,0.239|
-0.987,0.304|-1.000,0.363|-0.986,0.425|-0.951,0.476|-0.891,0.525|-0.809,0.574|-0.707,0.614|
-0.585,0.642|-0.457,0.669|-0.309,0.686|-0.156,0.693|0.002,0.699|0.156,0.693|0.309,0.684|0.454,0.668|
0.585,0.642|0.710,0.611|0.800,0.571|0.800,0.530|0.800,0.480|0.800,0.421|0.800,0.366|0.800,0.302|
0.800,0.236|0.800,0.167|0.800,0.100|0.712,0.030|0.587,-0.043|0.451,-0.113|0.312,-0.188|0.157,-0.250|
-0.001,-0.317|-0.157,-0.381|-0.310,-0.438|-0.454,-0.489|-0.588,-0.537|-0.707,-0.582|-0.810,-0.600|
-0.891,-0.600|-0.955,-0.600|-0.988,-0.600|-0.997,-0.600|-0.989,-0.600|-0.955,-0.600|-0.891,-0.600|
-0.809,-0.600|-0.708,-0.600|-0.588,-0.599|-0.452,-0.563|-0.308,-0.515|-0.158,-0.465|-0.001,-0.410|
0.154,-0.353|0.313,-0.285|0.454,-0.219|0.584,-0.154|0.710,-0.085|0.800,-0.011|0.800,0.056|
0.800,0.130|0.800,0.202|0.800,0.268|0.800,0.332|0.800,0.392|0.800,0.453|0.800,0.504|0.710,0.547|
0.589,0.591|0.452,0.626|0.308,0.657|0.159,0.675|0.004,0.691|-0.157,0.701|-0.310,0.699|-0.450,0.689|
-0.585,0.679|-0.707,0.656|-0.809,0.628|-0.889,0.592|-0.948,0.553|-0.984,0.504|-1.000,0.453|
-0.987,0.399|-0.949,0.336|-0.889,0.274|-0.809,0.207|-0.706,0.139|-0.589,0.064|-0.452,-0.007|
-0.309,-0.079|-0.159,-0.147|0.001,-0.215|0.156,-0.284|0.303,-0.349|0.456,-0.409|0.588,-0.460|
0.708,-0.514|0.800,-0.559|0.800,-0.599|0.800,-0.600|0.800,-0.600|0.800,-0.600|0.800,-0.600|
0.800,-0.600|0.800,-0.600|0.800,-0.600|0.708,-0.600|0.586,-0.600|0.455,-0.600|0.309,-0.584|
0.159,-0.545|
