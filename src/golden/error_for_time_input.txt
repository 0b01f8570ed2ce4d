t,v|0,0|125,525|250,893|375,996|500,803|625,372|750,-170|875,-662|1000,-957|1125,-967|1250,-690|
1375,-208|1500,336|1625,780|1750,992|1875,910|2000,557|2125,38|2250,-491|2375,-875|2500,-999|
2625,-826|2750,-407|2875,132|3000,633|3125,945|3250,976|3375,718|3500,246|3625,-299|3750,-755|
3875,-987|4000,-925|4125,-588|4250,-77|4375,457|4500,856|4625,1000|4750,847|4875,442|5000,-94|
5125,-602|5250,-932|5375,-984|5500,-744|5625,-283|5750,262|5875,730|6000,980|6125,939|6250,619|
6375,115|6500,-423|6625,-835|6750,-1000|6875,-867|7000,-476|7125,56|7250,571|7375,917|7500,990|
7625,769|7750,319|7875,-225|8000,-703|8125,-971|8250,-952|8375,-649|8500,-153|8625,388|8750,814|
8875,998|9000,885|9125,510|9250,-17|9375,-539|9500,-901|9625,-995|9750,-793|9875,-356|10000,187|
10125,675|10250,962|10375,963|10500,678|10625,191|10750,-352|10875,-791|11000,-994|11125,-902|
11250,-542|11375,-21|11500,506|11625,883|11750,998|11875,816|12000,391|12125,-149|12250,-646|
12375,-950|12500,-972|12625,-705|12750,-229|12875,316|13000,766|13125,989|13250,918|13375,574|
13500,60|13625,-473|13750,-865|13875,-1000|14000,-838|14125,-426|14250,111|14375,616|14500,938|
14625,981|14750,732|14875,266|15000,-279|15125,-741|15250,-983|15375,-933|15500,-605|15625,-98|
15750,439|15875,845|16000,1000|16125,858|16250,461|16375,-73|16500,-585|16625,-924|16750,-987|
16875,-758|17000,-303|17125,242|17250,715|17375,975|17500,946|17625,636|17750,136|17875,-404|
18000,-824|18125,-999|18250,-877|18375,-495|18500,35|18625,554|18750,908|18875,993|19000,782|
19125,339|19250,-204|19375,-687|19500,-966|19625,-958|19750,-665|19875,-174|20000,368|20125,801|
20250,996|20375,895|20500,528|20625,4|20750,-521|20875,-891|21000,-997|21125,-806|21250,-375|
21375,167|21500,659|21625,956|21750,968|21875,693|22000,212|22125,-332|22250,-777|22375,-992|
22500,-911|22625,-560|22750,-42|22875,488|23000,873|23125,999|23250,828|23375,411|23500,-128|
23625,-630|23750,-944|23875,-977|24000,-720|24125,-249|24250,296|24375,753|24500,986|24625,927|
24750,592|24875,81|25000,-454|25125,-854|25250,-1000|25375,-849|25500,-446|25625,90|25750,599|
25875,930|26000,985|26125,746|26250,287|26375,-259|26500,-727|26625,-979|26750,-940|26875,-622|
27000,-119|27125,419|27250,833|27375,999|27500,869|27625,480|27750,-52|27875,-568|28000,-915|
28125,-991|28250,-772|28375,-323|28500,221|28625,700|28750,971|28875,953|29000,652|29125,157|
29250,-384|29375,-811|29500,-997|29625,-887|29750,-513|29875,13|30000,536|30125,899|30250,995|
30375,795|30500,359|30625,-184|30750,-672|30875,-961|31000,-964|31125,-681|31250,-195|31375,348|
31500,788|31625,994|31750,904|31875,546|32000,25|32125,-503|32250,-882|32375,-998|32500,-818|
32625,-395|32750,146|32875,643|33000,949|33125,973|33250,708|33375,233|33500,-312|33625,-764|
33750,-989|33875,-920|34000,-578|34125,-64|34250,469|34375,863|34500,1000|34625,840|34750,430|
34875,-107|35000,-613|35125,-936|35250,-981|35375,-735|35500,-270|35625,275|35750,739|35875,982|
36000,934|36125,609|36250,102|36375,-435|36500,-843|36625,-1000|36750,-860|36875,-464|37000,69|
37125,582|37250,922|37375,988|37500,760|37625,307|37750,-238|37875,-712|38000,-975|38125,-947|
38250,-639|38375,-140|38500,400|38625,821|38750,998|38875,879|39000,498|39125,-31|39250,-550|
39375,-906|39500,-993|39625,-785|39750,-343|39875,200|40000,685|40125,965|40250,959|40375,668|
40500,178|40625,-364|40750,-799|40875,-996|41000,-897|41125,-531|41250,-8|41375,518|41500,890|
41625,997|41750,808|41875,379|42000,-163|42125,-656|42250,-954|42375,-969|42500,-696|42625,-216|
42750,328|42875,775|43000,991|#N/A,17|43250,563|43375,46|43500,-485|43625,-871|43750,-999|
43875,-830|44000,-414|44125,125|44250,626|44375,942|44500,978|44625,723|44750,253|44875,-292|
45000,-750|45125,-986|45250,-928|45375,-595|45500,-85|45625,450|45750,852|45875,1000|46000,851|
46125,449|46250,-86|46375,-596|46500,-929|46625,-985|46750,-749|46875,-290|47000,255|47125,724|
47250,978|47375,942|47500,625|47625,123|47750,-416|47875,-831|48000,-999|48125,-871|48250,-483|
48375,48|48500,565|48625,914|48750,991|48875,774|49000,327|49125,-217|49250,-697|49375,-970|
49500,-954|49625,-655|49750,-161|49875,381|
