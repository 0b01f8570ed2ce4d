0 0.000|1 0.729|2 0.998|3 0.637|4 -0.125|5 -0.809|6 -0.982|7 -0.536|8 0.249|9 0.876|10 0.951|
11 0.426|12 -0.368|13 -0.930|14 -0.905|15 -0.309|16 0.482|17 0.969|18 0.844|19 0.187|20 -0.588|
21 -0.992|22 -0.771|23 -0.063|24 0.685|25 1.000|26 0.685|27 -0.063|28 -0.771|29 -0.992|230 -0.588|
231 0.187|232 0.844|233 0.969|234 0.482|235 -0.309|236 -0.905|237 -0.930|238 -0.368|239 0.426|
240 0.951|241 0.876|242 0.249|243 -0.536|244 -0.982|245 -0.809|246 -0.125|247 0.637|248 0.998|
249 0.729|250 0.000|251 -0.729|252 -0.998|253 -0.637|254 0.125|
