0 0.000|1 0.729|2 0.998|3 0.637|4 -0.125|5 -0.809|6 -0.982|7 -0.536|8 0.249|9 0.876|10 0.951|
11 0.426|12 -0.368|13 -0.930|14 -0.905|15 -0.309|16 0.482|17 0.969|18 0.844|19 0.187|20 -0.588|
21 -0.992|22 -0.771|23 -0.063|24 0.685|25 1.000|26 0.685|27 -0.063|28 -0.771|29 -0.992|30 -0.588|
31 0.187|32 0.844|33 0.969|34 0.482|35 -0.309|36 -0.905|37 -0.930|38 -0.368|39 0.426|40 0.951|
41 0.876|42 0.249|43 -0.536|44 -0.982|45 -0.809|46 -0.125|47 0.637|48 0.998|49 0.729|50 0.000|
51 -0.729|52 -0.998|53 -0.637|54 0.125|55 0.809|56 0.982|57 0.536|58 -0.249|59 -0.876|60 -0.951|
61 -0.426|62 0.368|63 0.930|64 0.905|65 0.309|66 -0.482|67 -0.969|68 -0.844|69 -0.187|70 0.588|
71 0.992|72 0.771|73 0.063|74 -0.685|75 -1.000|76 -0.685|77 0.063|78 0.771|79 0.992|80 0.588|
81 -0.187|82 -0.844|83 -0.969|84 -0.482|85 0.309|86 0.905|87 0.930|88 0.368|89 -0.426|90 -0.951|
91 -0.876|92 -0.249|93 0.536|94 0.982|95 0.809|96 0.125|97 -0.637|98 -0.998|99 -0.729|100 -0.000|
101 0.729|102 0.998|103 0.637|104 -0.125|105 -0.809|106 -0.982|107 -0.536|108 0.249|109 0.876|
110 0.951|111 0.426|112 -0.368|113 -0.930|114 -0.905|115 -0.309|116 0.482|117 0.969|118 0.844|
119 0.187|120 -0.588|121 -0.992|122 -0.771|123 -0.063|124 0.685|125 1.000|126 0.685|127 -0.063|
128 -0.771|129 -0.992|130 -0.588|131 0.187|132 0.844|133 0.969|134 0.482|135 -0.309|136 -0.905|
137 -0.930|138 -0.368|139 0.426|140 0.951|141 0.876|142 0.249|143 -0.536|144 -0.982|145 -0.809|
146 -0.125|147 0.637|148 0.998|149 0.729|150 0.000|151 -0.729|152 -0.998|153 -0.637|154 0.125|
155 0.809|156 0.982|157 0.536|158 -0.249|159 -0.876|160 -0.951|161 -0.426|162 0.368|163 0.930|
164 0.905|165 0.309|166 -0.482|167 -0.969|168 -0.844|169 -0.187|170 0.588|171 0.992|172 0.771|
173 0.063|174 -0.685|175 -1.000|176 -0.685|177 0.063|178 0.771|179 0.992|180 0.588|181 -0.187|
182 -0.844|183 -0.969|184 -0.482|185 0.309|186 0.905|187 0.930|188 0.368|189 -0.426|190 -0.951|
191 -0.876|192 -0.249|193 0.536|194 0.982|195 0.809|196 0.125|197 -0.637|198 -0.998|199 -0.729|
200 -0.000|201 0.729|202 0.998|203 0.637|204 -0.125|205 -0.809|206 -0.982|207 -0.536|208 0.249|
209 0.876|210 0.951|211 0.426|212 -0.368|213 -0.930|214 -0.905|215 -0.309|216 0.482|217 0.969|
218 0.844|219 0.187|220 -0.588|221 -0.992|222 -0.771|223 -0.063|224 0.685|225 1.000|226 0.685|
227 -0.063|228 -0.771|229 -0.992|230 -0.588|231 0.187|232 0.844|233 0.969|234 0.482|235 -0.309|
236 -0.905|237 -0.930|238 -0.368|239 0.426|240 0.951|241 0.876|242 0.249|243 -0.536|244 -0.982|
245 -0.809|246 -0.125|247 0.637|248 0.998|249 0.729|250 0.000|251 -0.729|252 -0.998|253 -0.637|
254 0.125|255 0.809|256 0.982|257 0.536|258 -0.249|259 -0.876|260 -0.951|261 -0.426|262 0.368|
263 0.930|264 0.905|265 0.309|266 -0.482|267 -0.969|268 -0.844|269 -0.187|270 0.588|271 0.992|
272 0.771|273 0.063|274 -0.685|275 -1.000|276 -0.685|277 0.063|278 0.771|279 0.992|280 0.588|
281 -0.187|282 -0.844|283 -0.969|284 -0.482|285 0.309|286 0.905|287 0.930|288 0.368|289 -0.426|
290 -0.951|291 -0.876|292 -0.249|293 0.536|294 0.982|295 0.809|296 0.125|297 -0.637|298 -0.998|
299 -0.729|
