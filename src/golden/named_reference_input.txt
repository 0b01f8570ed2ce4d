n	out	ref|0	2.06900	1.96735|1	1.22117	0.95340|2	0.46529	0.16176|3	0.88179	0.68091|4	1.83935	1.83067|
5	1.90566	2.08990|6	0.89798	1.18425|7	0.18501	0.42892|8	0.78657	0.85812|9	1.93523	1.79887|
10	2.11556	1.83360|11	1.14507	0.84939|12	0.38693	0.21712|13	0.85148	0.87916|14	1.79177	2.00344|
15	1.80612	2.09677|16	0.84221	1.06373|17	0.28317	0.31895|18	0.99387	0.82291|19	2.07478	1.77655|
20	2.06695	1.78476|21	0.97797	0.83725|22	0.26750	0.33342|23	0.83457	1.07009|24	1.80795	2.09636|
25	1.79914	1.99413|26	0.86735	0.86343|27	0.40293	0.20331|28	1.15102	0.84548|29	2.10956	1.84417|
30	1.91760	1.81660|31	0.77384	0.87492|32	0.17722	0.43673|33	0.90178	1.18330|34	1.91594	2.08128|
35	1.85635	1.81594|36	0.89760	0.66778|37	0.46879	0.15851|38	1.20804	0.96914|39	2.05234	1.98591|
40	1.73539	1.87201|41	0.60664	0.87768|42	0.18765	0.45779|43	1.06738	1.19982|44	2.07431	1.99659|
45	1.89549	1.64141|46	0.85604	0.54890|47	0.44220	0.22547|48	1.19471	1.16608|49	1.96712	2.13765|
50	1.58978	1.87220|51	0.53973	0.79112|52	0.30120	0.39713|53	1.28573	1.16823|54	2.20541	1.92875|
55	1.84482	1.54395|56	0.72429	0.53522|57	0.36121	0.36854|58	1.17109	1.37151|59	1.93204	2.22013|
60	1.53674	1.77187|61	0.56566	0.62540|62	0.45954	0.30691|63	1.46102	1.17151|64	2.23119	1.94140|
65	1.69572	1.53560|66	0.53803	0.58575|67	0.29296	0.51624|68	1.21717	1.50838|69	1.98851	2.19994|
70	1.56385	1.58370|71	0.62200	0.43719|72	0.57612	0.27656|73	1.54537	1.26897|74	2.16009	2.03839|
75	1.49070	1.57009|76	0.37716	0.62349|77	0.30689	0.59483|78	1.36144	1.54286|79	2.10851	2.09072|
80	1.59465	1.37975|81	0.62525	0.31705|82	0.60372	0.34893|83	1.53820	1.44849|84	2.04222	2.15694|
85	1.31068	1.57572|86	0.30420	0.58684|87	0.42939	0.58131|88	1.56693	1.50928|89	2.21784	1.97632|
90	1.55136	1.24294|91	0.53805	0.30716|92	0.56061	0.51040|93	1.50531	1.65594|94	1.95430	2.22947|
95	1.22118	1.48633|96	0.34153	0.45708|97	0.61478	0.51816|98	1.75227	1.49197|99	2.23922	1.93227|
100	1.41171	1.20458|101	0.38404	0.37125|102	0.51038	0.69284|103	1.51808	1.80383|104	1.95137	2.19819|
105	1.22142	1.30204|106	0.42806	0.29484|107	0.77601	0.49401|108	1.84907	1.55311|109	2.15114	1.97799|
110	1.20308	1.22886|111	0.24071	0.45076|112	0.52706	0.81841|113	1.62635	1.84985|114	2.02759	2.07004|
115	1.25453	1.08645|116	0.48160	0.18679|117	0.85107	0.56851|118	1.84644	1.70057|119	2.00289	2.06358|
120	1.00668	1.24286|121	0.17689	0.46637|122	0.65054	0.84948|123	1.80806	1.81039|124	2.11454	1.91431|
125	1.23099	0.92703|126	0.44374	0.18137|127	0.84364	0.73461|128	1.79121	1.89048|129	1.86723	2.12070|
130	0.89119	1.17515|131	0.22115	0.39059|132	0.84888	0.81362|133	1.98635	1.75960|134	2.12629	1.81854|
135	1.11244	0.86614|136	0.33796	0.26516|137	0.80739	0.94016|138	1.76763	2.03741|139	1.80878	2.08233|
140	0.87692	1.01342|141	0.33803	0.26123|142	1.04246	0.79121|143	2.08341	1.77680|144	2.03067	1.80904|
145	0.91708	0.88412|146	0.21884	0.38174|147	0.81874	1.10273|148	1.82770	2.08512|149	1.84326	1.94179|
150	0.91310	0.80271|151	0.43927	0.16753|152	1.15657	0.85326|153	2.07541	1.88360|154	1.86164	1.86199|
155	0.72031	0.91294|156	0.16279	0.45326|157	0.93187	1.16875|158	1.96846	2.03393|159	1.90257	1.75602|
160	0.91719	0.63045|161	0.46112	0.16840|162	1.17655	1.01530|163	2.00120	2.04081|164	1.68611	1.90437|
165	0.58982	0.88097|166	0.22019	0.43353|167	1.12979	1.15424|168	2.13014	1.94759|169	1.91225	1.61128|
170	0.83458	0.55640|171	0.40315	0.27407|172	1.14795	1.22678|173	1.93532	2.17642|174	1.58040	1.86788|
175	0.56512	0.75288|176	0.36215	0.34475|177	1.33916	1.12860|178	2.22133	1.91546|179	1.81613	1.55595|
180	0.66814	0.57634|181	0.31292	0.42490|182	1.14975	1.40892|183	1.93946	2.21874|184	1.56956	1.72455|
185	0.61409	0.56137|186	0.50500	0.26815|187	1.47865	1.17014|188	2.20581	1.96945|189	1.63554	1.57775|
190	0.48317	0.62877|191	0.26873	0.54559|192	1.23576	1.50381|193	2.03362	2.15629|194	1.61027	1.52063|
195	0.65522	0.39236|196	0.58136	0.27824|197	1.51786	1.31139|198	2.10853	2.08934|199	1.43354	1.61088|
200	0.35212	0.63736|201	0.32984	0.58013|202	1.41853	1.50110|203	2.16443	2.03471|204	1.61838	1.33787|
205	0.61616	0.31860|206	0.57226	0.39194|207	1.49423	1.51240|208	1.99682	2.20239|209	1.29031	1.57804|
210	0.32605	0.55632|211	0.48753	0.53619|212	1.62722	1.46408|213	2.24479	1.94979|214	1.53541	1.24787|
215	0.49118	0.34475|216	0.51231	0.56902|217	1.47215	1.70305|218	1.94646	2.23578|219	1.24447	1.44604|
220	0.39310	0.39714|221	0.67061	0.47618|222	1.77968	1.47808|223	2.21833	1.94977|224	1.35723	1.24398|
225	0.32995	0.42172|226	0.48116	0.73258|227	1.52625	1.81100|228	1.98991	2.15825|229	1.27096	1.23784|
230	0.47053	0.24809|231	0.79670	0.48719|232	1.83217	1.58269|233	2.09761	2.02289|234	1.14341	1.27114|
235	0.20993	0.47828|236	0.54133	0.81910|237	1.67489	1.81411|238	2.08200	2.01147|239	1.28444	1.03633|
240	0.48347	0.17859|241	0.82948	0.60497|242	1.79980	1.76150|243	1.94999	2.11169|244	0.97669	1.25841|
245	0.18956	0.45057|246	0.70390	0.80920|247	1.86700	1.76035|248	2.14517	1.87561|249	1.22357	0.91937|
250	0.41095	0.21401|251	0.79935	0.79728|252	1.75190	1.94335|253	1.84565	2.13395|254	0.90606	1.14812|
255	0.27041	0.34097|256	0.91159	0.76637|257	2.02216	1.73563|258	2.11438	1.82004|259	1.06231	0.89777|
260	0.28462	0.31996|261	0.77368	0.99107|262	1.76131	2.05343|263	1.83379	2.05188|264	0.92177	0.95166|
265	0.38870	0.21349|266	1.07221	0.77546|267	2.07744	1.79579|268	1.97977	1.84908|269	0.85527	0.92834|
270	0.18098	0.42266|271	0.82496	1.11409|272	1.86686	2.05598|273	1.89035	1.88160|274	0.95425	0.74592|
275	0.45658	0.15061|276	1.14276	0.88215|277	2.03299	1.93532|278	1.80186	1.91121|279	0.67872	0.93794|
280	0.16767	0.44943|281	0.97972	1.13750|282	2.03052	1.98061|283	1.94116	1.70597|284	0.92276	0.61255|
285	0.43648	0.19840|286	1.13486	1.07559|287	1.95405	2.09572|288	1.65206	1.92730|289	0.59313	0.86307|
290	0.26374	0.39263|291	1.19531	1.10678|292	2.17057	1.91345|293	1.90786	1.59866|294	0.79553	0.58141|
295	0.35225	0.32971|296	1.11034	1.28140|297	1.91650	2.20084|298	1.59056	1.84403|299	0.60895	0.69626|
300	0.41656	0.29242|301	1.38199	1.10110|302	2.22158	1.91963|303	1.77162	1.58565|304	0.60829	0.62287|
305	0.27134	0.47119|306	1.14328	1.43239|307	1.96647	2.19630|308	1.61426	1.66497|309	0.66310	0.50251|
310	0.53692	0.24633|311	1.47752	1.19009|312	2.16429	2.01358|313	1.57082	1.62472|314	0.43512	0.66187|
315	0.26505	0.55834|316	1.27614	1.48018|317	2.09058	2.10075|318	1.65219	1.46194|319	0.66887	0.36575|
320	0.57029	0.30018|321	1.48311	1.36321|322	2.05586	2.14281|323	1.39040	1.63913|324	0.34673	0.63174|
325	0.37093	0.54796|326	1.48056	1.45500|327	2.20886	1.99151|328	1.62445	1.31649|329	0.58882	0.33678|
330	0.52782	0.44550|331	1.44867	1.57115|332	1.96672	2.23326|333	1.29023	1.56587|334	0.36494	0.50993|
335	0.54986	0.48344|336	1.67704	1.43307|337	2.24811	1.93989|338	1.49514	1.26902|339	0.43700	0.39092|
340	0.46971	0.62503|341	1.45612	1.73487|342	1.95835	2.22109|343	1.28320	1.39396|344	0.44200	0.34126|
345	0.71321	0.44678|346	1.78946	1.48501|347	2.18261	1.98057|348	1.29326	1.28950|349	0.28102	0.46533|
350	0.47095	0.75815|351	1.55165	1.79875|352	2.03393	2.10882|353	1.31448	1.17532|354	0.49687	0.21343|
355	0.79776	0.50099|356	1.79748	1.63141|357	2.04512	2.07461|358	1.09230	1.30534|359	0.19400	0.48726|
360	0.57714	0.79559|361	1.73405	1.76833|362	2.12999	1.95778|363	1.30451	1.00436|364	0.47014	0.18881|
365	0.79284	0.65599|366	1.75179	1.82177|367	1.90744	2.14479|368	0.96324	1.25186|369	0.22037	0.41475|
370	0.76790	0.76182|371	1.92346	1.71756|372	2.15837	1.85641|373	1.19381	0.92905|374	0.36108	0.25973|
375	0.75156	0.85591|376	1.72500	1.98115|377	1.84545	2.12848|378	0.93602	1.09832|379	0.32613	0.28210|
380	0.96249	0.73124|381	2.03824	1.73066|382	2.08612	1.84132|383	1.00557	0.94042|384	0.23282	0.36967|
385	0.75261	1.02685|386	1.77801	2.04923|387	1.87174	2.00280|388	0.96999	0.88719|389	0.42845	0.17428|
390	1.08478	0.77997|391	2.04715	1.83074|392	1.92397	1.89646|393	0.80012	0.96853|394	0.15804	0.44263|
395	0.84967	1.10392|396	1.91695	2.01395|397	1.93959	1.82129|398	0.97946	0.70396|399	0.45539	0.15425|
