state;v;ref|ok;2.4981;2.5|ok;3.1541;2.5|ok;3.4919;2.5|ok;3.3470;2.5|ok;2.7904;2.5|ok;2.0922;2.5|
ok;1.5952;2.5|ok;1.5368;2.5|ok;1.9457;2.5|ok;2.6267;2.5|ok;3.2468;2.5|ok;3.5003;2.5|ok;3.2679;2.5|
ok;2.6613;2.5|ok;1.9787;2.5|ok;1.5466;2.5|ok;1.5798;2.5|ok;2.0603;2.5|ok;2.7487;2.5|ok;3.3238;2.5|
ok;3.4911;2.5|ok;3.1787;2.5|ok;2.5337;2.5|ok;1.8764;2.5|ok;1.5179;2.5|ok;1.6383;2.5|ok;2.1761;2.5|
ok;2.8718;2.5|ok;3.3888;2.5|ok;3.4722;2.5|ok;3.0813;2.5|ok;2.4096;2.5|ok;1.7790;2.5|ok;1.5050;2.5|
ok;1.7102;2.5|ok;2.3050;2.5|ok;2.9905;2.5|ok;3.4402;2.5|ok;3.4321;2.5|ok;2.9744;2.5|ok;2.2839;2.5|
ok;1.6973;2.5|ok;1.5035;2.5|ok;1.7929;2.5|ok;2.4270;2.5|ok;3.0967;2.5|ok;3.4725;2.5|ok;3.3784;2.5|
ok;2.8565;2.5|ok;2.1593;2.5|ok;1.6297;2.5|ok;1.5216;2.5|ok;1.8904;2.5|ok;2.5558;2.5|ok;3.1903;2.5|
ok;3.4960;2.5|ok;3.3109;2.5|ok;2.7352;2.5|ok;2.0412;2.5|ok;1.5716;2.5|ok;1.5528;2.5|ok;1.9951;2.5|
ok;2.6788;2.5|ok;3.2777;2.5|ok;3.5017;2.5|ok;3.2325;2.5|ok;2.6073;2.5|ok;1.9314;2.5|ok;1.5315;2.5|
ok;1.6095;2.5|ok;2.1111;2.5|ok;2.8068;2.5|ok;3.3529;2.5|ok;3.4816;2.5|ok;3.1389;2.5|ok;2.4831;2.5|
ok;1.8335;2.5|ok;1.5085;2.5|ok;1.6656;2.5|ok;2.2285;2.5|ok;2.9259;2.5|ok;3.4128;2.5|ok;3.4549;2.5|
ok;3.0384;2.5|ok;2.3510;2.5|ok;1.7410;2.5|ok;1.4952;2.5|ok;1.7476;2.5|ok;2.3556;2.5|ok;3.0376;2.5|
ok;3.4586;2.5|ok;3.4107;2.5|ok;2.9217;2.5|ok;2.2284;2.5|ok;1.6634;2.5|ok;1.5090;2.5|ok;1.8364;2.5|
ok;2.4850;2.5|ok;3.1438;2.5|ok;3.4889;2.5|#REF!;3.3561;2.5|ok;2.8043;2.5|ok;2.1080;2.5|
ok;1.5994;2.5|ok;1.5326;2.5|ok;1.9332;2.5|ok;2.6111;2.5|ok;3.2317;2.5|ok;3.5000;2.5|ok;3.2841;2.5|
ok;2.6781;2.5|ok;1.9941;2.5|ok;1.5541;2.5|ok;1.5720;2.5|ok;2.0440;2.5|ok;2.7362;2.5|ok;3.3154;2.5|
ok;3.4943;2.5|ok;3.1977;2.5|ok;2.5543;2.5|ok;1.8894;2.5|ok;1.5240;2.5|ok;1.6318;2.5|ok;2.1618;2.5|
ok;2.8601;2.5|ok;3.3820;2.5|ok;3.4761;2.5|ok;3.0967;2.5|ok;2.4207;2.5|ok;1.7879;2.5|ok;1.5018;2.5|
ok;1.6998;2.5|ok;2.2839;2.5|ok;2.9751;2.5|ok;3.4371;2.5|ok;3.4409;2.5|ok;2.9870;2.5|ok;2.2973;2.5|
ok;1.7040;2.5|ok;1.5026;2.5|ok;1.7820;2.5|ok;2.4094;2.5|ok;3.0849;2.5|ok;3.4718;2.5|ok;3.3874;2.5|
ok;2.8684;2.5|ok;2.1763;2.5|ok;1.6341;2.5|ok;1.5176;2.5|ok;1.8770;2.5|ok;2.5380;2.5|ok;3.1826;2.5|
ok;3.4937;2.5|ok;3.3216;2.5|ok;2.7505;2.5|ok;2.0551;2.5|ok;1.5798;2.5|ok;1.5488;2.5|ok;1.9791;2.5|
ok;2.6672;2.5|ok;3.2696;2.5|ok;3.5006;2.5|ok;3.2380;2.5|ok;2.6251;2.5|ok;1.9411;2.5|ok;1.5354;2.5|
ok;1.6021;2.5|ok;2.0961;2.5|ok;2.7930;2.5|ok;3.3440;2.5|ok;3.4864;2.5|ok;3.1509;2.5|ok;2.4975;2.5|
ok;1.8436;2.5|ok;1.5086;2.5|ok;1.6558;2.5|ok;2.2140;2.5|ok;2.9139;2.5|ok;3.4067;2.5|ok;3.4609;2.5|
ok;3.0483;2.5|ok;2.3671;2.5|ok;1.7502;2.5|ok;1.5003;2.5|ok;1.7361;2.5|ok;2.3406;2.5|ok;3.0210;2.5|
ok;3.4562;2.5|ok;3.4194;2.5|ok;2.9415;2.5|ok;2.2434;2.5|ok;1.6715;2.5|ok;1.5068;2.5|ok;1.8214;2.5|
ok;2.4648;2.5|ok;3.1267;2.5|ok;3.4831;2.5|ok;3.3593;2.5|ok;2.8206;2.5|ok;2.1229;2.5|ok;1.6080;2.5|
ok;1.5281;2.5|ok;1.9229;2.5|ok;2.5956;2.5|ok;3.2201;2.5|ok;3.4992;2.5|ok;3.2926;2.5|ok;2.6964;2.5|
ok;2.0055;2.5|ok;1.5613;2.5|ok;1.5723;2.5|ok;2.0303;2.5|ok;2.7166;2.5|ok;3.3019;2.5|ok;3.5008;2.5|
ok;3.2040;2.5|ok;2.5705;2.5|ok;1.9014;2.5|ok;1.5235;2.5|ok;1.6245;2.5|ok;2.1470;2.5|ok;2.8452;2.5|
ok;3.3748;2.5|ok;3.4797;2.5|ok;3.1130;2.5|ok;2.4391;2.5|ok;1.8007;2.5|ok;1.5062;2.5|ok;1.6868;2.5|
ok;2.2693;2.5|ok;2.9590;2.5|ok;3.4310;2.5|ok;3.4452;2.5|ok;3.0031;2.5|ok;2.3128;2.5|ok;1.7170;2.5|
ok;1.4964;2.5|ok;1.7723;2.5|ok;2.3959;2.5|ok;3.0706;2.5|ok;3.4688;2.5|ok;3.3949;2.5|ok;2.8870;2.5|
ok;2.1941;2.5|ok;1.6430;2.5|ok;1.5134;2.5|ok;1.8653;2.5|ok;2.5234;2.5|ok;3.1696;2.5|ok;3.4958;2.5|
ok;3.3349;2.5|ok;2.7656;2.5|ok;2.0751;2.5|ok;1.5824;2.5|ok;1.5470;2.5|ok;1.9643;2.5|ok;2.6511;2.5|
ok;3.2597;2.5|ok;3.4994;2.5|ok;3.2551;2.5|ok;2.6391;2.5|ok;1.9581;2.5|ok;1.5389;2.5|ok;1.5920;2.5|
ok;2.0788;2.5|ok;2.7760;2.5|ok;3.3363;2.5|ok;3.4934;2.5|ok;3.1617;2.5|ok;2.5117;2.5|ok;1.8554;2.5|
ok;1.5132;2.5|ok;1.6476;2.5|ok;2.2002;2.5|ok;2.8969;2.5|ok;3.4019;2.5|ok;3.4674;2.5|ok;3.0657;2.5|
ok;2.3850;2.5|ok;1.7632;2.5|ok;1.4992;2.5|ok;1.7217;2.5|ok;2.3208;2.5|ok;3.0106;2.5|ok;3.4484;2.5|
ok;3.4212;2.5|ok;2.9524;2.5|ok;2.2583;2.5|ok;1.6819;2.5|ok;1.5042;2.5|ok;1.8123;2.5|ok;2.4508;2.5|
ok;3.1114;2.5|ok;3.4817;2.5|ok;3.3677;2.5|ok;2.8384;2.5|ok;2.1368;2.5|ok;1.6165;2.5|ok;1.5248;2.5|
ok;1.9062;2.5|ok;2.5777;2.5|ok;3.2108;2.5|ok;3.5022;2.5|ok;3.2995;2.5|ok;2.7131;2.5|ok;2.0220;2.5|
ok;1.5645;2.5|ok;1.5623;2.5|ok;2.0184;2.5|ok;2.6992;2.5|ok;3.2938;2.5|ok;3.4966;2.5|ok;3.2178;2.5|
ok;2.5840;2.5|ok;1.9155;2.5|ok;1.5290;2.5|ok;1.6123;2.5|ok;2.1324;2.5|ok;2.8275;2.5|ok;3.3677;2.5|
ok;3.4834;2.5|ok;3.1235;2.5|ok;2.4594;2.5|ok;1.8130;2.5|ok;1.5084;2.5|ok;1.6798;2.5|ok;2.2551;2.5|
ok;2.9466;2.5|ok;3.4247;2.5|ok;3.4481;2.5|ok;3.0186;2.5|ok;2.3286;2.5|ok;1.7273;2.5|ok;1.5014;2.5|
ok;1.7564;2.5|ok;2.3795;2.5|ok;3.0571;2.5|ok;3.4661;2.5|ok;3.4028;2.5|ok;2.9003;2.5|ok;2.2039;2.5|
ok;1.6513;2.5|ok;1.5120;2.5|ok;1.8510;2.5|ok;2.5076;2.5|ok;3.1616;2.5|ok;3.4898;2.5|ok;3.3397;2.5|
ok;2.7829;2.5|ok;2.0874;2.5|ok;1.5877;2.5|ok;1.5379;2.5|ok;1.9539;2.5|ok;2.6352;2.5|ok;3.2482;2.5|
ok;3.4980;2.5|ok;3.2687;2.5|ok;2.6511;2.5|ok;1.9764;2.5|ok;1.5446;2.5|ok;1.5815;2.5|ok;2.0650;2.5|
ok;2.7600;2.5|ok;3.3256;2.5|ok;3.4905;2.5|ok;3.1766;2.5|ok;2.5323;2.5|ok;1.8687;2.5|ok;1.5199;2.5|
ok;1.6379;2.5|ok;2.1851;2.5|ok;2.8815;2.5|ok;3.3950;2.5|ok;3.4681;2.5|ok;3.0775;2.5|ok;2.4017;2.5|
ok;1.7708;2.5|ok;1.5002;2.5|ok;1.7099;2.5|ok;2.3065;2.5|ok;2.9967;2.5|ok;3.4425;2.5|ok;3.4352;2.5|
ok;2.9686;2.5|ok;2.2746;2.5|ok;1.6926;2.5|ok;1.5040;2.5|ok;1.7965;2.5|ok;2.4352;2.5|ok;3.1035;2.5|
ok;3.4796;2.5|ok;3.3779;2.5|ok;2.8509;2.5|ok;2.1510;2.5|ok;1.6250;2.5|ok;1.5215;2.5|ok;1.8951;2.5|
ok;2.5630;2.5|ok;3.1981;2.5|ok;3.4959;2.5||ok;2.7260;2.5|ok;2.0329;2.5|ok;1.5681;2.5|ok;1.5571;2.5|
ok;1.9968;2.5|ok;2.6901;2.5|ok;3.2864;2.5|ok;3.5010;2.5|ok;3.2269;2.5|ok;2.6014;2.5|ok;1.9292;2.5|
ok;1.5323;2.5|ok;1.6093;2.5|ok;2.1153;2.5|ok;2.8121;2.5|ok;3.3599;2.5|ok;3.4847;2.5|ok;3.1337;2.5|
ok;2.4768;2.5|ok;1.8287;2.5|ok;1.5066;2.5|ok;1.6716;2.5|ok;2.2370;2.5|ok;2.9337;2.5|ok;3.4171;2.5|
ok;3.4539;2.5|ok;3.0335;2.5|ok;2.3468;2.5|ok;1.7384;2.5|ok;1.4990;2.5|ok;1.7486;2.5|ok;2.3617;2.5|
ok;3.0444;2.5|ok;3.4611;2.5|ok;3.4123;2.5|ok;2.9190;2.5|ok;2.2210;2.5|ok;1.6605;2.5|ok;1.5079;2.5|
ok;1.8409;2.5|ok;2.4885;2.5|ok;3.1491;2.5|ok;3.4884;2.5|ok;3.3495;2.5|ok;2.7984;2.5|ok;2.1052;2.5|
ok;1.5994;2.5|ok;1.5341;2.5|ok;1.9380;2.5|ok;2.6146;2.5|ok;3.2369;2.5|ok;3.5024;2.5|ok;3.2764;2.5|
ok;2.6723;2.5|ok;1.9830;2.5|ok;1.5533;2.5|ok;1.5768;2.5|ok;2.0463;2.5|ok;2.7432;2.5|ok;3.3162;2.5|
ok;3.4973;2.5|ok;3.1895;2.5|ok;2.5452;2.5|ok;1.8779;2.5|ok;1.5180;2.5|ok;1.6374;2.5|ok;2.1691;2.5|
ok;2.8643;2.5|ok;3.3869;2.5|ok;3.4733;2.5|ok;3.0932;2.5|ok;2.4152;2.5|ok;1.7861;2.5|ok;1.5053;2.5|
ok;1.7052;2.5|ok;2.2924;2.5|ok;2.9783;2.5|ok;3.4374;2.5|ok;3.4389;2.5|ok;2.9811;2.5|ok;2.2920;2.5|
ok;1.7051;2.5|ok;1.5014;2.5|ok;1.7875;2.5|ok;2.4173;2.5|ok;3.0869;2.5|ok;3.4711;2.5|ok;3.3839;2.5|
ok;2.8643;2.5|ok;2.1708;2.5|ok;1.6328;2.5|ok;1.5146;2.5|ok;1.8846;2.5|ok;2.5505;2.5|ok;3.1866;2.5|
ok;3.4962;2.5|ok;3.3184;2.5|ok;2.7458;2.5|ok;2.0512;2.5|#REF!;1.5771;2.5|ok;1.5507;2.5|
ok;1.9857;2.5|ok;2.6721;2.5|ok;3.2730;2.5|ok;3.4984;2.5|ok;3.2378;2.5|ok;2.6235;2.5|ok;1.9421;2.5|
ok;1.5386;2.5|ok;1.5956;2.5|ok;2.1002;2.5|ok;2.7991;2.5|ok;3.3515;2.5|ok;3.4890;2.5|ok;3.1456;2.5|
ok;2.4877;2.5|ok;1.8398;2.5|ok;1.5060;2.5|ok;1.6617;2.5|ok;2.2199;2.5|ok;2.9152;2.5|ok;3.4080;2.5|
ok;3.4569;2.5|ok;3.0412;2.5|ok;2.3636;2.5|ok;1.7473;2.5|ok;1.4983;2.5|ok;1.7393;2.5|ok;2.3470;2.5|
ok;3.0297;2.5|ok;3.4519;2.5|ok;3.4185;2.5|ok;2.9332;2.5|ok;2.2355;2.5|ok;1.6694;2.5|ok;1.5088;2.5|
ok;1.8287;2.5|ok;2.4725;2.5|ok;3.1308;2.5|ok;3.4875;2.5|ok;3.3570;2.5|ok;2.8151;2.5|ok;2.1167;2.5|
ok;1.6059;2.5|ok;1.5297;2.5|ok;1.9293;2.5|ok;2.6005;2.5|ok;3.2269;2.5|ok;3.4978;2.5|ok;3.2894;2.5|
ok;2.6899;2.5|ok;1.9997;2.5|ok;1.5561;2.5|ok;1.5662;2.5|ok;2.0352;2.5|ok;2.7249;2.5|ok;3.3110;2.5|
ok;3.4995;2.5|ok;3.2046;2.5|ok;2.5622;2.5|ok;1.8935;2.5|ok;1.5177;2.5|ok;1.6247;2.5|ok;2.1510;2.5|
ok;2.8526;2.5|ok;3.3813;2.5|ok;3.4750;2.5|ok;3.1028;2.5|ok;2.4384;2.5|ok;1.7956;2.5|ok;1.5010;2.5|
ok;1.6947;2.5|ok;2.2758;2.5|ok;2.9630;2.5|ok;3.4323;2.5|ok;3.4424;2.5|ok;2.9963;2.5|ok;2.3089;2.5|
ok;1.7169;2.5|ok;1.5030;2.5|ok;1.7731;2.5|ok;2.4042;2.5|ok;3.0773;2.5|ok;3.4712;2.5|ok;3.3916;2.5|
ok;2.8796;2.5|ok;2.1845;2.5|ok;1.6439;2.5|ok;1.5164;2.5|ok;1.8691;2.5|ok;2.5298;2.5|ok;3.1761;2.5|
ok;3.4927;2.5|ok;3.3282;2.5|ok;2.7564;2.5|ok;2.0657;2.5|ok;1.5845;2.5|ok;1.5461;2.5|ok;1.9759;2.5|
ok;2.6597;2.5|ok;3.2634;2.5|ok;3.4975;2.5|ok;3.2497;2.5|ok;2.6320;2.5|ok;1.9560;2.5|ok;1.5391;2.5|
ok;1.5930;2.5|ok;2.0851;2.5|ok;2.7798;2.5|ok;3.3433;2.5|ok;3.4901;2.5|ok;3.1591;2.5|ok;2.5074;2.5|
ok;1.8509;2.5|ok;1.5111;2.5|ok;1.6496;2.5|ok;2.2052;2.5|ok;2.9022;2.5|ok;3.4006;2.5|ok;3.4610;2.5|
ok;3.0565;2.5|ok;2.3805;2.5|ok;1.7612;2.5|ok;1.5010;2.5|ok;1.7252;2.5|ok;2.3304;2.5|ok;3.0148;2.5|
ok;3.4517;2.5|ok;3.4239;2.5|ok;2.9451;2.5|ok;2.2540;2.5|ok;1.6804;2.5|ok;1.5074;2.5|ok;1.8180;2.5|
ok;2.4539;2.5|ok;3.1192;2.5|ok;3.4810;2.5|ok;3.3653;2.5|ok;2.8285;2.5|ok;2.1352;2.5|ok;1.6150;2.5|
ok;1.5264;2.5|ok;1.9140;2.5|ok;2.5852;2.5|ok;3.2145;2.5|ok;3.4982;2.5|ok;3.2966;2.5|ok;2.7082;2.5|
ok;2.0143;2.5|ok;1.5621;2.5|ok;1.5644;2.5|ok;2.0219;2.5|ok;2.7107;2.5|ok;3.2981;2.5|ok;3.4948;2.5|
ok;3.2096;2.5|ok;2.5780;2.5|ok;1.9070;2.5|ok;1.5261;2.5|ok;1.6155;2.5|ok;2.1361;2.5|ok;2.8328;2.5|
ok;3.3692;2.5|ok;3.4783;2.5|ok;3.1191;2.5|ok;2.4487;2.5|ok;1.8091;2.5|ok;1.5047;2.5|ok;1.6831;2.5|
ok;2.2598;2.5|ok;2.9479;2.5|ok;3.4250;2.5|ok;3.4459;2.5|ok;3.0131;2.5|ok;2.3202;2.5|ok;1.7233;2.5|
ok;1.5016;2.5|ok;1.7633;2.5|ok;2.3851;2.5|ok;3.0622;2.5|ok;3.4668;2.5|ok;3.4021;2.5|ok;2.8965;2.5|
ok;2.2022;2.5|ok;1.6495;2.5|ok;1.5144;2.5|ok;1.8534;2.5|ok;2.5156;2.5|ok;3.1641;2.5|ok;3.4924;2.5|
ok;3.3405;2.5|ok;2.7744;2.5|ok;2.0787;2.5|ok;1.5841;2.5|ok;1.5430;2.5|ok;1.9599;2.5|ok;2.6443;2.5|
ok;3.2535;2.5|ok;3.5008;2.5|ok;3.2605;2.5|ok;2.6515;2.5|ok;1.9688;2.5|ok;1.5429;2.5|ok;1.5833;2.5|
ok;2.0700;2.5|ok;2.7632;2.5|ok;3.3338;2.5|ok;3.4910;2.5|ok;3.1708;2.5|ok;2.5235;2.5|ok;1.8633;2.5|
ok;1.5173;2.5|ok;1.6445;2.5|ok;2.1915;2.5|ok;2.8836;2.5|ok;3.3937;2.5|ok;3.4644;2.5|ok;3.0735;2.5|
ok;2.3946;2.5|ok;1.7722;2.5|ok;1.5032;2.5|ok;1.7138;2.5|ok;2.3148;2.5|ok;3.0005;2.5|ok;3.4454;2.5|
ok;3.4296;2.5|ok;2.9627;2.5|ok;2.2693;2.5|ok;1.6866;2.5|ok;1.5020;2.5|ok;1.8020;2.5|ok;2.4401;2.5|
ok;3.1051;2.5|ok;3.4776;2.5|ok;3.3745;2.5|ok;2.8468;2.5|ok;2.1472;2.5|ok;1.6201;2.5|ok;1.5231;2.5|
ok;1.8974;2.5|ok;2.5690;2.5|ok;3.2008;2.5|ok;3.4985;2.5|ok;3.3039;2.5|ok;2.7244;2.5|ok;2.0302;2.5|
ok;1.5667;2.5|ok;1.5584;2.5|ok;2.0059;2.5|ok;2.6949;2.5|ok;3.2925;2.5|ok;3.4999;2.5|ok;3.2241;2.5|
ok;2.5916;2.5|ok;1.9243;2.5|ok;1.5305;2.5|ok;1.6084;2.5|ok;2.1193;2.5|ok;2.8158;2.5|ok;3.3590;2.5|
ok;3.4840;2.5|ok;3.1294;2.5|ok;2.4684;2.5|ok;1.8230;2.5|ok;1.5067;2.5|ok;1.6734;2.5|ok;2.2403;2.5|
ok;2.9414;2.5|ok;3.4206;2.5|ok;3.4555;2.5|ok;3.0243;2.5|ok;2.3378;2.5|ok;1.7371;2.5|ok;1.4984;2.5|
ok;1.7496;2.5|ok;2.3698;2.5|ok;3.0513;2.5|ok;3.4610;2.5|ok;3.4074;2.5|ok;2.9130;2.5|ok;2.2162;2.5|
ok;1.6584;2.5|ok;1.5117;2.5|ok;1.8451;2.5|ok;2.4950;2.5|ok;3.1509;2.5|ok;3.4897;2.5|ok;3.3479;2.5|
ok;2.7925;2.5|ok;2.0949;2.5|ok;1.5966;2.5|ok;1.5344;2.5|ok;1.9449;2.5|ok;2.6260;2.5|ok;3.2425;2.5|
ok;3.5005;2.5|ok;3.2721;2.5|ok;2.6673;2.5|ok;1.9801;2.5|
