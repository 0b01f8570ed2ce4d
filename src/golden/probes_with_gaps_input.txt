2.12040;ok;1.91816|1.30135;ok;0.87184|0.58428;ok;0.04285|1.03721;ok;0.52688|2.00458;ok;1.66594|
2.04436;ok;1.95386|0.95476;ok;1.12926|0.12253;ok;0.49619|0.59731;ok;1.04978|1.67744;ok;2.05805||
1.04469;ok;0.94896|0.47944;ok;0.12600|1.12436;ok;0.60897|2.16784;ok;1.62738|2.16122;ok;1.74420|
1.04831;ok;0.85691|0.26384;ok;0.33919|0.75486;ok;1.06193|1.70440;ok;2.14538|1.71349;ok;2.14027|
0.77539;ok;1.04253|0.29668;ok;0.30300|1.08403;ok;0.82057|2.18619;ok;1.71644|2.17180;ok;1.62243|
1.10590;ok;0.62543|0.44561;ok;0.15966|1.00979;ok;0.98414|1.86304;ok;2.09042|1.66443;ok;2.07084|
0.59897;ok;1.04883|0.13571;ok;0.47826|0.98517;ok;1.09776|2.08211;ok;1.91516|2.03969;ok;1.63403|
1.05161;ok;0.51350|0.57659;ok;0.05472|1.27325;ok;0.90157|2.08533;ok;1.95401|1.73318;ok;1.87040|
0.56668;ok;0.91846|0.09884;ok;0.55034|0.93371;ok;1.33293|1.93302;ok;2.14024|1.79781;ok;1.73987|
0.86333;ok;0.54069|0.58518;ok;0.08242|1.45196;ok;0.90491|2.27415;ok;1.83234|1.84342;ok;1.61668|
0.64453;ok;0.68550|0.20778;ok;0.48940|1.01041;ok;1.44034|1.84762;ok;2.28388|1.54534;ok;1.84072|
0.60440;ok;0.65315|0.47755;ok;0.25035|1.49692;ok;1.04698|2.34907;ok;1.80454|1.90186;ok;1.40389|
0.75355;ok;0.43557|0.41593;ok;0.35116|1.21747;ok;1.41381|1.89375;ok;2.28067|1.38721;ok;1.83763|
0.37796;ok;0.74588|0.32788;ok;0.47845|1.42522;ok;1.29889|2.28108;ok;1.90369|1.83445;ok;1.31145|
0.79551;ok;0.26427|0.62428;ok;0.22620|1.49025;ok;1.32503|2.04571;ok;2.14912|1.36685;ok;1.69348|
0.27806;ok;0.72164|0.24257;ok;0.65799|1.32746;ok;1.57255|2.10858;ok;2.08857|1.63154;ok;1.34317|
0.71391;ok;0.23115|0.74981;ok;0.20193|1.72916;ok;1.26317|2.23187;ok;1.96742|1.44369;ok;1.44395|
0.32094;ok;0.57182|0.29832;ok;0.71304|1.31511;ok;1.75883|1.93710;ok;2.25738|1.35486;ok;1.44067|
0.51734;ok;0.32483|0.74707;ok;0.32304|1.85030;ok;1.30880|2.34849;ok;1.83535|1.52899;ok;1.17878|
0.45119;ok;0.34671|0.48548;ok;0.64789|1.43823;ok;1.80383|1.85833;ok;2.31048|1.11544;ok;1.50172|
0.28699;ok;0.47331|0.64292;ok;0.55549|1.83569;ok;1.48890|2.33235;ok;1.81903|1.53339;ok;0.99092|
0.57567;ok;0.14883|0.73802;ok;0.53484|1.66575;ok;1.73158|1.91397;ok;2.21417|0.99773;ok;1.43537|
0.13194;ok;0.55984|0.53577;ok;0.80930|1.72960;ok;1.74761|2.17875;ok;1.92397|1.40454;ok;0.93961|
0.60697;ok;0.05917|0.95244;ok;0.46730|1.92193;ok;1.62525|2.05335;ok;2.01532|1.01430;ok;1.23299|
0.12122;ok;0.52182|0.52360;ok;0.97313|1.63264;ok;1.98282|1.95320;ok;2.07892|1.15604;ok;1.00209|
0.51280;ok;0.11450|1.05660;ok;0.52283|2.10368;ok;1.58044|2.18500;ok;1.80619|1.10309;ok;0.96419|
0.24157;ok;0.37108|0.65710;ok;1.00454|1.64964;ok;2.09883|1.76908;ok;2.17427|0.87872;ok;1.09757|
0.32467;ok;0.27922|1.03220;ok;0.71608|2.15054;ok;1.65356|2.22239;ok;1.67503|1.16851;ok;0.71818|
0.41829;ok;0.18246|0.90471;ok;0.93056|1.79312;ok;2.06645|1.70539;ok;2.13435|0.68048;ok;1.12112|
0.14759;ok;0.45053|0.93203;ok;0.98909|2.06633;ok;1.84700|2.11152;ok;1.67171|1.13121;ok;0.58349|
0.55604;ok;0.05293|1.17020;ok;0.83946|2.01680;ok;1.94249|1.76904;ok;1.95381|0.62360;ok;1.00519|
0.08224;ok;0.53474|0.86375;ok;1.23493|1.92287;ok;2.08334|1.88793;ok;1.77167|0.95771;ok;0.58981|
0.57646;ok;0.05477|1.36356;ok;0.82997|2.22555;ok;1.81736|1.88557;ok;1.70890|0.68915;ok;0.78002|
0.16338;ok;0.48495|0.92110;ok;1.36243|1.82887;ok;2.24900|1.63543;ok;1.88701|0.70123;ok;0.69321|
0.47684;ok;0.19856|1.42620;ok;0.94874|2.32916;ok;1.78118|1.96037;ok;1.48887|0.79591;ok;0.52365|
0.35682;ok;0.34654|1.11129;ok;1.35454|1.86172;ok;2.27444|1.46611;ok;1.90977|0.45889;ok;0.78661|
0.31961;ok;0.41609|1.37026;ok;1.18770|2.28905;ok;1.87032|1.91753;ok;1.37490|0.84651;ok;0.33038|
0.56648;ok;0.20833|1.38146;ok;1.26907|2.00938;ok;2.16370|1.42306;ok;1.78802|0.33011;ok;0.78084|
0.21183;ok;0.60231|1.27499;ok;1.46931|2.13231;ok;2.05734|1.73197;ok;1.39429|0.77820;ok;0.26886|
0.70126;ok;0.15955|1.63432;ok;1.19852|2.20436;ok;1.99245|1.49492;ok;1.55085|0.34961;ok;0.64044|
0.23843;ok;0.67231|1.24431;ok;1.67362|1.95734;ok;2.23847|1.46458;ok;1.49442|0.58965;ok;0.34235|
0.71096;ok;0.25229|1.77544;ok;1.22861|2.34477;ok;1.85506|1.58763;ok;1.28309|0.46450;ok;0.41785|
0.40524;ok;0.61701|1.34786;ok;1.74399|1.87090;ok;2.32092|1.21578;ok;1.56792|0.35155;ok;0.48660|
0.61430;ok;0.46807|1.78330;ok;1.39419|2.35814;ok;1.82701|1.61030;ok;1.07998|0.58878;ok;0.20267|
0.64866;ok;0.49765|1.56960;ok;1.68744|1.91395;ok;2.25310|1.07576;ok;1.52237|0.17382;ok;0.58188|
0.49310;ok;0.72221|1.68774;ok;1.65082|2.22622;ok;1.92025|1.50094;ok;1.00875|0.63146;ok;0.08758|
0.87222;ok;0.41674|1.83295;ok;1.58443|2.05198;ok;2.06938|1.07482;ok;1.34077|0.13235;ok;0.55574|
0.45686;ok;0.90205|1.59181;ok;1.89963|2.01303;ok;2.08148|1.26668;ok;1.05780|0.54805;ok;0.11241|
0.98946;ok;0.44558|2.03381;ok;1.52656|2.19838;ok;1.86171|1.15951;ok;1.07278|0.23135;ok;0.40993|
0.56880;ok;0.94511|1.58829;ok;2.04057|1.82394;ok;2.20067|0.98600;ok;1.15470|0.36414;ok;0.25938|
0.97640;ok;0.61673|2.10695;ok;1.58868|2.25780;ok;1.72041|1.23298;ok;0.81725|0.39848;ok;0.21263|
0.79806;ok;0.87879|1.72176;ok;2.03501|1.74707;ok;2.18682|0.77055;ok;1.19015|0.17142;ok;0.43141|
0.88149;ok;0.88192|2.04368;ok;1.77204|2.17975;ok;1.70710|1.21006;ok;0.66277|0.53709;ok;0.06299|
1.06674;ok;0.78430|1.94416;ok;1.92573|1.79918;ok;2.03355|0.68948;ok;1.09515|;ok;0.52608|
0.79959;ok;NA|nan;ok;|1.97302;ok;1.80064|1.05345;ok;0.64533|0.57245;ok;0.03549|1.27436;ok;0.75354|
2.16789;ok;1.80148|1.91712;ok;1.79640|0.73688;ok;0.88004|0.13150;ok;0.48694|0.83493;ok;1.28426|
1.80713;ok;2.20297|1.72148;ok;1.92501|0.80121;ok;0.73344|0.48225;ok;0.15338|1.35557;ok;0.85208|
2.29714;ok;1.75381|2.00850;ok;1.57056|0.83695;ok;0.61561|0.30608;ok;0.35107|1.00711;ok;1.29263|
1.82791;ok;2.25612|1.53626;ok;1.97189|0.54496;ok;0.83302|0.31779;ok;0.36196|1.31372;ok;1.07773|
2.28367;ok;1.83243|1.98794;ok;1.44503|0.89995;ok;0.40277|0.51251;ok;0.19602|1.27204;ok;1.21356|
1.97152;ok;2.17089|1.48335;ok;1.87564|0.39005;ok;0.84123|0.19118;ok;0.55167|1.21515;ok;1.35995|
2.14781;ok;2.01468|1.83184;ok;1.44846|0.84726;ok;0.31774|0.65703;ok;0.12316|1.53105;ok;1.13586|
2.16851;ok;2.00876|1.54449;ok;1.65207|0.38128;ok;0.71499|0.18826;ok;0.63432|1.17162;ok;1.58456|
1.97745;ok;2.21334|1.56980;ok;1.54531|0.66734;ok;0.37183|0.68001;ok;0.19087|1.69705;ok;1.15087|
2.32877;ok;1.86803|1.64326;ok;1.38650|0.48558;ok;0.49417|0.33166;ok;0.58933|1.25923;ok;1.67782|
1.87923;ok;2.32034|1.31096;ok;1.62923|0.42316;ok;0.50332|0.58520;ok;0.38856|1.72435;ok;1.29638|
2.36972;ok;1.82853|1.68221;ok;1.17301|0.60848;ok;0.26525|0.56496;ok;0.46867|1.47001;ok;1.63760|
1.90860;ok;2.28089|1.15558;ok;1.61102|0.22231;ok;0.60596|0.45784;ok;0.63682|1.64328;ok;1.54791|
2.26635;ok;1.91441|1.59313;ok;1.07988|0.66260;ok;0.12290|0.79163;ok;0.36861|1.73489;ok;1.53907|
2.04499;ok;2.11863|1.13686;ok;1.44318|0.15428;ok;0.59125|0.40054;ok;0.82491|1.54189;ok;1.80894|
2.06526;ok;2.07612|1.37646;ok;1.11490|0.59004;ok;0.12195|0.92335;ok;0.37388|1.95240;ok;1.47369|
2.20291;ok;1.91299|1.21527;ok;1.18249|0.22754;ok;0.45340|0.48326;ok;0.88851|1.52675;ok;1.97494|
1.87120;ok;2.21615|1.09475;ok;1.21265|0.40922;ok;0.24642|0.92443;ok;0.52374|2.05465;ok;1.52029|
2.28916;ok;1.76605|1.29485;ok;0.92042|0.38540;ok;0.25136|0.69839;ok;0.82956|1.64684;ok;1.99556|
1.78069;ok;2.23322|0.86258;ok;1.26249|0.20253;ok;0.41625|0.83387;ok;0.77680|2.00971;ok;1.69275|
2.23506;ok;1.73584|1.28936;ok;0.74366|0.52616;ok;0.08293|0.96114;ok;0.73292|1.86635;ok;1.90027|
1.82442;ok;2.10240|0.75726;ok;1.18730|0.08077;ok;0.51857|0.74179;ok;1.03803|1.88605;ok;1.93931|
2.05073;ok;1.82488|1.14935;ok;0.70509|0.57326;ok;0.02793|1.18433;ok;0.68325|2.10102;ok;1.77879|
1.94534;ok;1.87505|0.78962;ok;0.97867|0.10906;ok;0.49367|0.75179;ok;1.20374|1.78099;ok;2.14840|
1.80457;ok;1.95810|0.90233;ok;0.78026|0.48966;ok;0.12084|1.28407;ok;0.75947|2.25389;ok;1.72254|
2.05059;ok;1.65032|0.88630;ok;0.71573|0.26264;ok;0.35880|0.90432;ok;1.22924|1.78621;ok;2.23177|
1.60918;ok;2.02689|0.63372;ok;0.88214|0.32606;ok;0.31096|1.25628;ok;0.97020|2.26989;ok;1.78690|
2.05760;ok;1.50959|0.95210;ok;0.48671|0.46149;ok;0.19553|1.16032;ok;1.15719|1.92139;ok;2.16878|
1.53968;ok;1.95407|0.46014;ok;0.90537|0.18196;ok;0.50633|1.15899;ok;1.24890|2.15310;ok;1.96648|
1.92278;ok;1.50044|0.91334;ok;0.37386|0.61346;ok;0.10120|1.42720;ok;1.07410|2.12718;ok;2.01879|
1.59135;ok;1.75331|0.42734;ok;0.79199|0.14719;ok;0.59926|1.10038;ok;1.48982|1.98845;ok;2.17786|
1.67345;ok;1.58980|0.74664;ok;0.40648|0.64841;ok;0.13886|1.61256;ok;1.07173|2.30400;ok;1.87702|
1.69498;ok;1.48807|0.51255;ok;0.57420|0.26566;ok;0.56508|1.16868;ok;1.60521|1.88270;ok;2.31189|
1.41060;ok;1.68820|0.50170;ok;0.52561|0.56509;ok;0.31426|1.66224;ok;1.19985|2.37385;ok;1.82661|
1.75042;ok;1.26376|0.63433;ok;0.33418|0.48369;ok;0.44536|1.36751;ok;1.58363|1.89940;ok;2.30087|
1.23618;ok;1.68970|0.28317;ok;0.63469|0.42842;ok;0.55594|1.59356;ok;1.44430|2.29532;ok;1.90064|
1.68590;ok;1.15178|0.69519;ok;0.16976|0.71252;ok;0.33023|1.63352;ok;1.48973|2.03134;ok;2.15652|
1.20212;ok;1.54709|0.18416;ok;0.63464|0.34972;ok;0.75502|1.49175;ok;1.71462|2.11125;ok;2.06820|
1.48319;ok;1.17465|0.63736;ok;0.14153|0.85805;ok;0.31350|1.86933;ok;1.41842|2.20027;ok;1.95996|
1.27198;ok;1.29617|0.23445;ok;0.50581|0.40907;ok;0.83159|1.46490;ok;1.90149|1.91699;ok;2.22239|
1.20759;ok;1.26840|0.46002;ok;0.24489|0.87427;ok;0.43713|1.99327;ok;1.44827|2.30829;ok;1.80360|
1.35639;ok;1.02507|0.37958;ok;0.30085|0.60114;ok;0.78360|1.56792;ok;1.94844|1.81513;ok;2.26733|
0.95882;ok;1.33232|0.24578;ok;0.40819|0.78711;ok;0.67570|1.97655;ok;1.60967|2.28376;ok;1.76192|
1.36619;ok;0.83202|0.52127;ok;0.11183|0.86245;ok;0.68029|1.78301;ok;1.87135|1.84546;ok;2.16162|
0.83356;ok;1.27535|0.10027;ok;0.52008|0.68597;ok;0.94199|1.86159;ok;1.85638|2.11989;ok;1.84273|
1.24740;ok;0.76842|0.57761;ok;0.03001|1.09187;ok;0.61796|2.02872;ok;1.75123|1.96477;ok;1.94960|
0.84354;ok;1.08337|0.09664;ok;0.50670|0.67307;ok;1.12128|1.75271;ok;2.08397|1.88252;ok;1.98213|
1.00843;ok;0.82974|0.50691;ok;0.09439|1.21173;ok;0.67159|2.20311;ok;1.68587|2.08648;ok;1.72438|
0.93441;ok;0.81924|0.22680;ok;0.37709|0.80515;ok;1.16386|1.74432;ok;2.19600|1.67819;ok;2.07131|
0.73638;ok;0.93309|0.34139;ok;0.27169|1.19815;ok;0.86426|2.24533;ok;1.74044|2.11401;ok;1.57209|
1.01100;ok;0.57701|0.41925;ok;0.20374|1.05023;ok;1.09934|1.86840;ok;2.15933|1.59413;ok;2.02834|
0.53716;ok;0.96903|0.17915;ok;0.46480|1.10375;ok;1.13849|2.15198;ok;1.91230|2.00429;ok;1.54914|
0.98698;ok;0.43982|0.57933;ok;0.08623|1.32268;ok;1.01374|2.07520;ok;2.02258|1.63761;ok;1.84537|
0.47752;ok;0.87276|0.11972;ok;0.57063|1.03620;ok;1.39048|1.99248;ok;2.12934|1.77249;ok;1.63296|
0.83186;ok;0.44605|0.62720;ok;0.09629|1.52413;ok;0.99354|2.27014;ok;1.88083|1.74244;ok;1.58602|
0.54727;ok;0.66213|0.21103;ok;0.54518|1.08091;ok;1.52879|1.87999;ok;2.28814|1.50807;ok;1.74116|
0.58518;ok;0.55471|0.54892;ok;0.24789|1.59431;ok;1.10421|2.36583;ok;|1.81425;ok;1.35346|
0.66214;ok;0.41257|0.41370;ok;0.42778|1.26393;ok;1.52607|1.88583;ok;2.30685|1.31817;ok;1.76325|
0.35146;ok;0.66428|0.40723;ok;0.48061|1.54215;ok;1.33747|2.31675;ok;1.88161|1.77036;ok;1.22596|
0.73274;ok;0.22686|0.63887;ok;0.30001|1.52769;ok;1.44027|2.01166;ok;2.18553|1.26773;ok;1.64209|
0.22635;ok;0.67971|0.30797;ok;0.68647|1.44077;ok;1.61381|2.14774;ok;2.04861|1.59098;ok;1.23170|
0.68870;ok;0.16717|0.79799;ok;0.25797|1.77783;ok;1.36075|2.18792;ok;1.99752|1.32620;ok;1.40573|
0.25113;ok;0.56052|0.33831;ok;0.77823|1.39778;ok;1.82436|1.95618;ok;2.21861|1.31672;ok;1.32218|
0.51965;ok;0.25218|0.82679;ok;0.35710|1.92410;ok;1.37767|2.31617;ok;1.83870|1.41731;ok;1.13259|
0.37938;ok;0.35379|0.51249;ok;0.74348|1.48691;ok;1.89405|1.84210;ok;2.29077|1.05793;ok;1.39817|
0.29534;ok;0.40666|0.74716;ok;0.57998|1.93104;ok;1.52467|2.32122;ok;1.78548|1.44147;ok;0.92281|
0.51953;ok;0.15094|0.76348;ok;0.63659|1.69627;ok;1.83451|1.86245;ok;2.21561|0.91122;ok;1.36229|
0.12713;ok;0.52272|0.63556;ok;0.84222|1.83049;ok;1.76856|2.18252;ok;1.85818|1.34396;ok;0.83965|
0.58737;ok;0.04358|0.99943;ok;0.55760|1.94696;ok;1.71947|1.98024;ok;2.01936|0.90579;ok;1.18622|
0.09347;ok;0.52434|0.60179;ok;1.03933|1.71782;ok;2.00959|1.95603;ok;2.00077|1.11600;ok;0.88254|
0.52774;ok;0.07775|1.13522;ok;0.58902|2.14135;ok;1.64644|2.11391;ok;1.79648|0.98651;ok;0.92458|
0.20134;ok;0.40084|0.71147;ok;1.09901|1.69773;ok;2.14916|1.74764;ok;2.10989|0.83921;ok;0.98680|
0.36419;ok;0.23732|1.13801;ok;0.76042|2.21384;ok;1.68554|2.16492;ok;1.63174|1.06798;ok;0.67019|
0.38375;ok;0.22116|0.93950;ok;1.04578|1.80942;ok;2.13864|1.64777;ok;2.09409|0.61954;ok;1.03264|
0.18619;ok;0.42707|1.05037;ok;1.02664|2.14349;ok;1.84956|2.08183;ok;1.59568|1.05970;ok;0.51371|
0.54512;ok;0.08188|1.21461;ok;0.95474|2.01385;ok;2.01889|1.67739;ok;1.93238|0.53775;ok;0.95407|
0.10087;ok;0.54489|0.96674;ok;1.29061|1.99413;ok;2.07675|1.86694;ok;1.67226|0.91877;ok;0.49460|
0.60494;ok;0.06479|1.42895;ok;0.91934|2.22549;ok;1.87702|1.78191;ok;1.68360|0.58707;ok;0.74976|
0.16226;ok;0.53163|0.99511;ok;1.44807|1.87374;ok;2.25477|1.60638;ok;1.78685|0.67644;ok;0.58873|
0.53788;ok;0.18854|1.52379;ok;1.00975|2.34569;ok;1.80604|1.86987;ok;1.44578|0.69572;ok;0.49999|
0.34709;ok;0.41593|1.16146;ok;1.46557|1.86665;ok;2.30506|1.40553;ok;1.83076|0.42715;ok;0.69985|
0.39302;ok;0.41013|1.48735;ok;1.23025|2.32540;ok;1.86068|1.84961;ok;1.30064|0.77466;ok;0.29024|
0.57247;ok;0.27692|1.42121;ok;1.38674|1.98360;ok;2.20721|1.33146;ok;1.73606|0.27582;ok;0.72781|
0.27697;ok;0.62203|1.38845;ok;1.50776|2.17799;ok;2.02166|1.69042;ok;1.29173|0.74093;ok;0.20657|
0.73673;ok;0.21313|1.67900;ok;1.30189|2.16761;ok;2.03085|1.38133;ok;1.50924|0.27407;ok;0.62131|
0.27932;ok;0.72585|1.33364;ok;1.73634|1.98952;ok;2.20672|1.42858;ok;1.37583|0.58245;ok;0.26529|
0.78166;ok;0.28531|1.84929;ok;1.30349|2.31593;ok;1.86805|1.47575;ok;1.23995|0.38752;ok;0.41722|
0.42663;ok;0.70347|1.40416;ok;1.83138|1.86646;ok;2.30451|1.16266;ok;1.46143|0.35401;ok;0.40901|
0.70759;ok;0.48657|1.87987;ok;1.43716|2.34914;ok;1.80402|
