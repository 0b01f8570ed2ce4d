v,gnd|#N/A marks a lost sample|0.0002,0|0.3138,0|0.3901,0|0.1812,0|-0.1556,0|-0.3830,0|-0.3310,0|
-0.0290,0|0.2951,0|0.3953,0|0.2053,0|-0.1297,0|-0.3738,0|-0.3464,0|-0.0573,0|0.2756,0|0.3989,0|
0.2287,0|-0.1038,0|-0.3629,0|-0.3595,0|-0.0862,0|0.2540,0|0.3997,0|0.2512,0|-0.0765,0|-0.3505,0|
-0.3711,0|-0.1135,0|0.2311,0|0.3992,0|0.2719,0|-0.0494,0|-0.3358,0|-0.3810,0|-0.1412,0|0.2069,0|
0.3970,0|0.2918,0|-0.0213,0|-0.3196,0|-0.3880,0|-0.1676,0|0.1819,0|0.3919,0|0.3100,0|0.0058,0|
-0.3023,0|-0.3944,0|-0.1931,0|0.1557,0|0.3855,0|0.3274,0|0.0340,0|-0.2835,0|-0.3978,0|-0.2184,0|
0.1287,0|0.3770,0|0.3421,0|0.0611,0|-0.2629,0|-0.3998,0|-0.2411,0|0.1014,0|0.3660,0|0.3562,0|
0.0887,0|-0.2418,0|-0.3995,0|-0.2636,0|0.0734,0|0.3544,0|0.3681,0|0.1150,0|-0.2188,0|-0.3980,0|
-0.2845,0|0.0446,0|0.3396,0|0.3777,0|0.1418,0|-0.1946,0|-0.3928,0|-0.3041,0|0.0159,0|0.3234,0|
0.3867,0|0.1673,0|-0.1699,0|-0.3873,0|-0.3218,0|-0.0126,0|0.3060,0|0.3931,0|0.1920,0|-0.1446,0|
-0.3791,0|-0.3380,0|-0.0414,0|0.2869,0|0.3970,0|0.2161,0|-0.1181,0|-0.3690,0|-0.3522,0|-0.0704,0|
0.2659,0|0.3996,0|0.2388,0|-0.0911,0|-0.3582,0|-0.3652,0|-0.0985,0|0.2439,0|0.3998,0|0.2607,0|
-0.0639,0|-0.3440,0|-0.3757,0|-0.1261,0|0.2202,0|0.3983,0|0.2811,0|-0.0374,0|-0.3289,0|-0.3846,0|
-0.1527,0|0.1963,0|0.3955,0|0.3003,0|-0.0091,0|-0.3118,0|-0.3908,0|-0.1790,0|0.1702,0|0.3899,0|
0.3178,0|0.0190,0|-0.2942,0|-0.3960,0|-0.2044,0|0.1435,0|0.3816,0|0.3342,0|0.0464,0|-0.2744,0|
-0.3991,0|-0.2281,0|0.1168,0|0.3723,0|0.3483,0|0.0735,0|-0.2533,0|-0.4000,0|-0.2514,0|0.0887,0|
0.3614,0|0.3616,0|0.1005,0|-0.2316,0|-0.3993,0|-0.2731,0|0.0607,0|0.3476,0|0.3730,0|0.1268,0|
-0.2078,0|-0.3954,0|-0.2940,0|0.0317,0|0.3328,0|0.3815,0|0.1525,0|-0.1839,0|-0.3905,0|-0.3121,0|
0.0033,0|0.3158,0|0.3887,0|0.1786,0|-0.1588,0|-0.3839,0|-0.3288,0|-0.0261,0|0.2983,0|0.3949,0|
0.2027,0|-0.1328,0|-0.3746,0|-0.3443,0|-0.0540,0|0.2778,0|0.3989,0|0.2263,0|-0.1063,0|-0.3637,0|
-0.3576,0|-0.0827,0|0.2561,0|0.4003,0|0.2482,0|-0.0794,0|-0.3518,0|-0.3702,0|-0.1105,0|0.2335,0|
0.4000,0|0.2696,0|-0.0518,0|-0.3372,0|-0.3795,0|-0.1383,0|0.2097,0|0.3967,0|0.2900,0|-0.0244,0|
-0.3211,0|-0.3882,0|-0.1649,0|0.1847,0|0.3932,0|0.3086,0|0.0031,0|-0.3040,0|-0.3940,0|-0.1911,0|
0.1587,0|0.3868,0|0.3254,0|0.0309,0|-0.2855,0|-0.3972,0|-0.2153,0|0.1317,0|0.3778,0|0.3406,0|
0.0579,0|-0.2651,0|-0.3998,0|-0.2387,0|0.1042,0|0.3677,0|0.3545,0|0.0856,0|-0.2436,0|-0.4001,0|
-0.2615,0|0.0765,0|0.3552,0|0.3668,0|0.1125,0|-0.2211,0|-0.3978,0|-0.2818,0|0.0483,0|0.3416,0|
0.3766,0|0.1392,0|-0.1973,0|-0.3938,0|-0.3018,0|0.0193,0|0.3249,0|0.3853,0|0.1637,0|-0.1735,0|
-0.3878,0|-0.3198,0|-0.0090,0|0.3081,0|0.3919,0|0.1894,0|-0.1469,0|-0.3805,0|-0.3366,0|-0.0386,0|
0.2892,0|0.3967,0|0.2136,0|-0.1210,0|-0.3704,0|-0.3511,0|-0.0668,0|0.2684,0|0.3993,0|0.2366,0|
-0.0946,0|-0.3587,0|-0.3638,0|-0.0954,0|0.2461,0|0.4003,0|0.2586,0|-0.0680,0|-0.3452,0|-0.3747,0|
-0.1223,0|0.2231,0|0.3985,0|#N/A,0|-0.0397,0|-0.3301,0|-0.3841,0|-0.1500,0|0.1987,0|0.3958,0|
0.2979,0|-0.0123,0|-0.3136,0|-0.3903,0|-0.1761,0|0.1734,0|0.3899,0|0.3156,0|0.0155,0|-0.2957,0|
-0.3960,0|-0.2024,0|0.1472,0|0.3831,0|0.3327,0|0.0428,0|-0.2768,0|-0.3990,0|-0.2262,0|0.1196,0|
0.3734,0|0.3473,0|0.0704,0|-0.2558,0|-0.3997,0|-0.2492,0|0.0924,0|0.3615,0|0.3597,0|0.0973,0|
-0.2337,0|-0.4000,0|-0.2711,0|0.0636,0|0.3492,0|0.3717,0|0.1243,0|-0.2108,0|-0.3960,0|-0.2909,0|
0.0352,0|0.3344,0|0.3812,0|0.1502,0|-0.1870,0|-0.3915,0|-0.3095,0|0.0059,0|0.3178,0|0.3886,0|
0.1753,0|-0.1613,0|-0.3844,0|-0.3278,0|-0.0216,0|0.2998,0|0.3945,0|0.2001,0|-0.1357,0|-0.3761,0|
-0.3428,0|-0.0509,0|0.2804,0|0.3981,0|0.2229,0|-0.1089,0|-0.3652,0|-0.3569,0|-0.0800,0|0.2591,0|
0.3994,0|0.2462,0|-0.0832,0|-0.3529,0|-0.3688,0|-0.1076,0|0.2362,0|0.3997,0|0.2675,0|-0.0554,0|
-0.3395,0|-0.3787,0|-0.1345,0|0.2127,0|0.3974,0|0.2879,0|-0.0281,0|-0.3229,0|-0.3875,0|-0.1621,0|
0.1878,0|0.3933,0|0.3066,0|0.0002,0|-0.3064,0|-0.3931,0|-0.1872,0|0.1621,0|0.3871,0|0.3234,0|
0.0277,0|-0.2880,0|-0.3973,0|-0.2128,0|0.1350,0|0.3788,0|0.3396,0|0.0551,0|-0.2682,0|-0.3998,0|
-0.2365,0|0.1078,0|0.3685,0|0.3537,0|0.0822,0|-0.2457,0|-0.3991,0|-0.2588,0|0.0797,0|0.3562,0|
0.3660,0|0.1096,0|-0.2236,0|-0.3978,0|-0.2801,0|0.0515,0|0.3432,0|0.3761,0|0.1356,0|-0.1995,0|
-0.3945,0|-0.2998,0|0.0220,0|0.3269,0|0.3850,0|0.1616,0|-0.1754,0|-0.3884,0|-0.3178,0|-0.0067,0|
0.3101,0|0.3912,0|0.1863,0|-0.1504,0|-0.3812,0|-0.3341,0|-0.0352,0|0.2908,0|0.3965,0|0.2109,0|
-0.1237,0|-0.3715,0|-0.3497,0|-0.0634,0|0.2709,0|0.3997,0|0.2340,0|-0.0976,0|-0.3604,0|-0.3628,0|
-0.0921,0|0.2495,0|0.4001,0|0.2555,0|-0.0706,0|-0.3476,0|-0.3738,0|-0.1199,0|0.2259,0|0.3987,0|
0.2768,0|-0.0432,0|-0.3326,0|-0.3827,0|-0.1473,0|0.2012,0|0.3958,0|0.2963,0|-0.0149,0|-0.3164,0|
-0.3901,0|-0.1731,0|0.1765,0|0.3906,0|0.3138,0|0.0124,0|-0.2984,0|-0.3957,0|-0.1991,0|0.1498,0|
0.3838,0|0.3310,0|0.0396,0|-0.2789,0|-0.3988,0|-0.2228,0|0.1232,0|0.3744,0|0.3459,0|0.0674,0|
-0.2581,0|-0.4001,0|-0.2463,0|0.0955,0|0.3634,0|0.3585,0|0.0945,0|-0.2364,0|-0.3993,0|-0.2686,0|
0.0669,0|0.3509,0|0.3701,0|0.1212,0|-0.2135,0|-0.3969,0|-0.2887,0|0.0386,0|0.3365,0|0.3800,0|
0.1476,0|-0.1890,0|-0.3915,0|-0.3078,0|0.0094,0|0.3197,0|0.3877,0|0.1725,0|-0.1643,0|-0.3861,0|
-0.3255,0|-0.0193,0|0.3024,0|0.3940,0|0.1981,0|-0.1388,0|-0.3774,0|-0.3417,0|-0.0474,0|0.2824,0|
0.3984,0|0.2210,0|-0.1122,0|-0.3664,0|-0.3548,0|-0.0762,0|0.2614,0|0.4005,0|0.2437,0|-0.0850,0|
-0.3545,0|-0.3674,0|-0.1043,0|0.2384,0|0.3997,0|0.2649,0|-0.0583,0|-0.3411,0|-0.3778,0|-0.1318,0|
0.2151,0|0.3983,0|0.2853,0|-0.0311,0|-0.3254,0|-0.3858,0|-0.1591,0|0.1906,0|0.3936,0|0.3040,0|
-0.0030,0|-0.3077,0|-0.3930,0|-0.1849,0|0.1647,0|0.3877,0|0.3217,0|0.0240,0|-0.2897,0|-0.3972,0|
-0.2095,0|0.1377,0|0.3800,0|0.3380,0|0.0524,0|-0.2699,0|-0.3993,0|-0.2336,0|0.1101,0|0.3697,0|
0.3511,0|0.0797,0|-0.2494,0|0,0|0,0|0,0|0,0|0,0|0,0|0,0|0,0|0,0|0,0|0,0|0,0|0,0|0,0|0,0|0,0|0,0|
0.3293,0|0.3841,0|0.1582,0|
