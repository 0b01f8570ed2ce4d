28|-6|-31|32|-49|-21|-17|-51|-28|-19|58|-3|-22|44|-39|-8|57|-2|44|-60|-23|-5|39|-17|-24|31|-41|26|
55|-35|-69|-46|15|54|37|20|-27|-29|-29|-33|27|16|54|-23|-23|15|11|55|15|127|48|-2|14|-14|-58|-52|41|
48|10|-15|-31|-35|0|-2|-4|-27|0|-45|-40|-41|-31|35|-33|-6|-19|-16|1|-101|32|-27|64|8|-42|-3|-48|-40|
0|-60|46|-21|57|-9|-63|-8|34|48|16|16|-11|-55|-49|-101|-22|44|38|64|7|-8|-27|-35|28|33|94|37|57|-3|
-37|-6|-56|-22|-27|-23|-47|4|18|-18|16|26|16|58|19|-58|-5|-22|38|14|50|61|4|23|-41|2|58|95|71|41|33|
-82|-16|-23|-54|-53|7|48|18|-33|-10|5|18|7|-6|15|-53|-23|-60|15|22|-8|29|-14|9|-52|-11|14|-6|114|21|
41|-34|9|-10|-64|-3|-21|-43|28|-7|8|-35|6|7|-28|55|-29|-36|-12|-41|-20|-29|17|-14|-5|26|-1|-22|-22|
10|-33|-52|5|-88|-24|20|-42|64|120|70|4|-29|-96|-109|14|-10|37|29|-16|24|-64|-3|10|-30|-24|-47|81|
53|40|17|-5|35|38|45|-41|-26|30|-35|-10|22|-5|32|-22|-14|-69|38|14|4|37|-6|-47|-57|-91|23|-33|-4|29|
16|55|-3|15|-38|45|39|-23|12|-37|28|74|8|69|-9|21|-25|-24|12|-25|7|-6|-3|32|-23|13|-7|-13|40|-53|-2|
8|13|-50|-53|34|46|18|-20|-14|38|-25|15|-22|15|5|35|44|-49|-13|-73|-31|-5|-41|-36|33|13|47|-38|19|
43|75|17|-60|-55|-51|15|7|17|42|25|33|-8|11|-33|-4|86|95|88|25|-44|12|-8|-1|15|13|-10|-26|-4|-59|
-35|-27|-54|82|59|12|-2|-15|0|29|73|-10|2|-48|-41|1|-28|4|12|17|95|11|7|-10|15|61|48|54|35|-2|-50|
-73|9|-65|57|27|24|13|-76|-27|-16|-28|24|-30|-30|-74|-18|-60|-25|24|-26|22|58|32|41|-32|-34|7|62|64|
22|45|-17|-12|24|12|-15|-20|6|-63|7|82|-28|49|7|26|1|-29|42|-11|4|0|-23|15|-63|22|-81|-39|-23|-44|7|
-31|26|35|-58|-41|7|82|62|-41|32|-61|0|-56|-12|4|-2|1|-27|-46|-26|-45|82|39|-14|-3|27|1|-59|-11|32|
62|89|-17|3|-68|-31|-1|-42|41|63|17|-24|-22|5|-75|38|17|22|12|41|-9|-42|-13|28|26|72|6|96|16|-1|6|4|
31|14|56|32|-28|35|-9|67|43|28|16|-13|23|1|0|55|6|14|-17|61|-15|-44|-1|-1|34|-2|-22|56|-63|3|-35|5|
78|6|54|-1|4|10|-4|66|26|-10|-36|-15|24|-29|13|-26|18|30|-21|-22|-30|-3|-20|1|61|-74|-2|-21|-46|-46|
-51|31|-28|-44|10|-52|5|-92|12|37|40|16|-58|-13|-28|-24|-23|6|41|-2|-44|-45|-50|-1|-48|-7|-46|-24|
50|-39|87|67|85|84|23|-6|-46|-31|-9|-16|57|12|-33|-34|-38|-3|-59|-11|22|28|94|25|50|-27|34|-18|-26|
-3|-31|-17|-55|-30|-50|-46|51|1|-2|-11|-68|-26|-48|-7|-15|-37|16|-77|-15|-49|17|56|22|47|-12|-11|
-19|-99|-2|20|44|78|45|10|-84|-20|-25|43|56|69|53|-29|-61|-23|26|45|19|11|0|-4|31|3|12|-45|16|9|-26|
32|-44|-3|-25|-1|11|-13|31|25|-23|32|1|43|24|25|22|-39|-16|-68|-30|-10|-38|-1|24|-1|0|-30|-14|55|42|
62|-5|-41|-65|-7|-40|16|23|2|16|-46|-18|-13|-39|43|-2|56|-26|-22|-4|21|10|-23|51|9|-9|30|-17|30|42|
43|57|-26|-38|-77|29|15|30|50|-8|26|-17|-74|-7|27|67|55|30|26|-16|48|17|-30|35|4|36|-64|6|-19|-24|
28|31|96|66|52|3|-67|11|-23|60|41|33|-10|-32|-24|-32|-3|43|8|20|-26|-37|-33|15|15|-48|-47|-30|1|36|
12|63|-9|48|30|-54|6|19|12|44|3|22|-26|-8|2|28|-4|-36|19|0|35|44|18|15|18|49|42|-33|-23|-60|-3|20|
18|-18|-44|56|-35|-58|15|7|-4|-27|16|18|9|64|-35|-33|1|-4|5|44|47|31|-9|-65|-42|-11|-9|31|-1|-94|
-48|-33|3|-49|-6|68|-4|43|-68|-39|-11|-6|34|-7|39|4|-27|-11|42|84|-25|34|31|10|5|-18|-34|76|30|17|
-42|6|-71|-52|-13|-50|87|41|-5|10|-15|13|7|6|13|-17|-15|3|20|-32|44|55|36|95|4|-20|45|25|9|-33|2|6|
-32|-19|-32|-38|45|45|58|6|18|-14|-5|26|-2|10|-15|52|-15|-12|34|-38|71|19|2|4|-44|-35|-55|-40|-11|
-5|34|-21|-14|-66|-39|-21|-32|10|-32|-13|73|-19|20|21|-2|82|64|30|-36|-51|-82|20|59|-3|34|-14|5|-41|
-17|16|-26|3|13|-50|-9|-46|5|-1|62|103|55|33|29|-10|4|-60|31|34|-27|10|-10|20|-34|5|27|49|48|-51|-7|
-63|-23|32|59|59|34|14|-104|-91|0|31|69|-35|-8|-20|-81|-74|-82|-18|44|3|-9|-20|7|-40|18|39|47|40|
-34|-49|-75|-59|5|51|42|94|35|19|-82|-1|-45|5|48|-42|25|-30|44|-16|-69|-41|-30|76|26|-53|-8|-33|40|
15|24|-1|-23|-37|-100|7|44|23|56|-14|2|-48|-6|19|-21|31|-18|-10|18|-30|32|9|93|71|67|-6|-65|41|45|7|
23|42|30|-24|-16|-3|-22|29|-46|18|16|-15|11|-47|-52|-50|-60|-47|-57|37|15|19|12|-31|23|44|45|34|91|
1|0|82|22|22|-7|-53|43|-10|5|-1|-24|4|-16|42|10|5|-3|-51|-16|-23|12|-15|-38|-13|-60|9|-35|1|-58|-65|
-9|-38|-27|21|-4|32|12|-11|-19|-36|-1|11|84|60|6|-10|-41|-15|7|19|81|-11|6|-63|-22|-42|16|54|21|65|
12|-5|-6|-25|-17|-39|32|40|-68|-31|-62|-23|54|35|70|-48|-5|22|32|57|-39|88|26|22|52|-39|-4|-25|-5|
26|-8|24|8|71|-9|-33|42|-25|63|0|33|-20|-22|20|-14|42|31|24|51|-45|4|-25|-10|26|0|29|-59|4|3|-22|44|
-26|69|39|26|45|-13|-26|-19|11|-30|-11|2|-17|16|39|-4|38|-38|27|25|-21|-28|-24|32|42|9|-9|-89|-51|
10|18|18|10|12|-48|-10|-19|-45|54|21|46|15|-1|-5|-46|-51|-11|-30|45|0|-20|-35|18|-43|6|59|10|-34|
-41|-48|11|-17|-14|-17|3|21|-17|-20|-61|-20|-32|-41|31|-16|60|-21|2|-9|-25|4|0|62|32|-34|-50|-85|-9|
6|32|32|14|30|-47|29|-7|-11|5|30|73|25|-31|51|-44|4|23|-12|35|50|-6|-25|-9|81|-39|-36|5|-68|-50|34|
44|-2|17|23|3|-24|-105|-55|-39|2|-11|-76|-87|-41|31|-16|-14|26|-15|58|-47|-38|-11|-55|31|-2|56|21|
-84|-76|-82|53|49|48|27|5|-37|-23|-25|-12|-21|22|-47|7|-17|-74|31|-66|-12|1|-3|-23|-62|-40|-41|-6|
16|18|1|-60|-44|-21|22|72|66|70|-8|0|0|-89|41|-18|15|15|3|47|19|62|63|43|34|-9|17|-2|-37|-12|-55|-6|
-79|-66|-58|-56|-2|-12|27|25|1|25|13|52|-26|-11|18|-16|24|-34|19|-12|-48|45|-20|-29|-8|-18|19|5|56|
-31|30|-14|-3|-21|1|-19|-15|-55|38|64|60|-19|-11|-35|-37|15|12|68|27|18|39|-55|15|79|29|6|-32|-4|
-66|-60|-22|-31|16|-31|70|32|65|74|-9|38|19|28|59|34|62|-25|10|44|20|64|5|-41|-79|-39|48|-1|41|60|
-6|21|-23|12|47|-2|54|-10|37|-17|-42|-42|13|18|-59|-4|-56|-39|-27|0|10|-17|68|7|-42|-31|-28|-11|-31|
-22|24|45|85|48|55|-11|-18|15|22|6|26|-43|40|-19|41|-53|0|72|7|48|-15|-3|-23|-37|37|-26|7|-24|8|-37|
-78|43|10|32|35|-69|-19|-19|3|79|41|65|-56|-61|-36|-44|21|-45|54|33|-64|6|-63|-48|-41|39|92|14|-17|
-88|-9|-62|-65|-11|-28|-4|-22|29|-22|-50|11|10|35|-29|-20|8|10|60|-15|-33|34|49|31|-47|18|36|39|38|
23|-16|-6|-9|-17|-1|77|32|-54|-36|-32|-61|-70|-16|6|14|96|-46|-44|-55|-27|116|35|82|55|-11|-4|-51|
-1|17|27|58|14|26|-58|-17|-71|-22|104|87|75|-13|-17|-11|10|30|58|56|53|-29|-3|-30|-12|8|24|12|-48|
85|36|-16|5|-9|32|-43|17|43|-22|16|-31|16|11|9|47|-34|23|-15|-13|29|-26|5|5|27|20|49|53|-7|61|58|19|
-38|-28|45|15|-28|-1|-41|-13|-98|-39|-52|9|12|-104|-36|-110|-88|-13|-34|-7|-23|98|-31|71|51|-37|44|
-61|-22|66|5|8|-20|-38|-29|-95|45|13|20|11|-43|-86|-91|-5|-29|7|-10|-46|67|35|41|33|11|74|0|0|2|-56|
-6|41|43|-10|-85|-57|-17|26|17|-7|42|39|46|-52|-35|-41|-42|67|-18|28|11|14|-18|-40|27|-27|19|41|25|
-37|-51|-6|-5|-30|37|9|18|4|-76|-13|24|69|33|10|-4|-9|2|-14|4|-3|30|36|-7|-18|13|-37|3|34|82|-19|12|
6|5|22|27|11|-1|-48|0|-97|-5|-17|-6|17|-36|4|-28|2|41|13|105|67|111|21|-24|-5|-58|22|-41|40|40|-14|
8|-18|63|37|10|37|-36|19|-15|-66|5|16|43|6|50|50|-60|44|-62|4|27|46|36|-75|-8|-8|-32|8|-28|33|15|
-47|-61|-14|-15|2|28|-23|-31|-51|-50|-21|-24|44|-16|-17|-43|-61|-14|-58|-18|-5|-32|50|-37|-12|39|-3|
60|5|47|40|16|35|-28|-1|43|-29|31|11|56|-14|-15|-7|-17|33|-50|-41|-7|-53|2|-61|-27|-8|-17|50|-2|-33|
-46|-24|-23|-22|50|65|43|19|0|58|-25|5|-58|-58|28|-79|43|13|64|55|48|35|-44|-1|41|-31|-16|-52|8|4|
37|8|-46|89|2|10|29|-12|17|-52|6|9|-3|-5|-34|20|26|-25|-30|-85|7|-21|23|-48|-47|-43|-59|-13|0|-14|
31|-58|-46|-54|-17|10|47|66|19|31|-64|1|37|-26|32|4|-25|26|-20|5|-82|16|67|28|13|-5|-7|-50|22|-9|-7|
34|36|-46|26|29|50|20|87|37|-22|-2|-43|20|42|19|93|38|47|-5|-26|41|9|10|9|22|-13|11|8|-20|4|-2|-8|
43|-27|35|-32|-21|-9|13|20|12|8|-4|-22|49|11|8|14|20|39|1|-28|-57|-50|-5|-35|57|-12|-31|-10|-68|28|
-22|0|36|37|23|-3|17|-32|9|36|7|-15|-31|-42|-37|-11|37|-45|67|14|14|-60|-45|19|-1|11|-8|-56|-52|-26|
-22|23|-26|26|-7|11|-65|-15|4|-30|47|30|3|31|-42|38|-13|47|20|-23|22|10|11|3|-23|-19|-16|13|-4|21|
66|-53|-9|35|5|0|22|-6|-62|26|33|0|9|-12|3|-8|-15|-32|-56|-24|-52|40|14|0|29|-46|13|-44|34|95|34|11|
-47|-14|-10|-43|16|-40|15|-58|-95|-9|-39|37|-8|93|60|-3|-29|-65|-4|51|-8|-4|-36|-24|-83|25|28|81|
120|47|-8|-43|2|14|-19|25|6|12|-44|-60|-19|-52|-17|59|58|112|-18|-63|-49|-20|51|41|27|-5|1|5|5|18|
44|41|40|29|-2|-23|1|3|2|3|-29|47|28|-9|67|-9|-17|18|-15|-11|-38|10|-12|22|13|36|62|15|25|-18|13|-1|
49|65|46|20|-52|-36|34|-10|71|49|13|2|-44|-54|10|33|29|30|1|-8|-17|-77|-12|-20|-32|26|6|-35|-4|-64|
2|23|-3|1|-11|1|-78|-16|-2|-24|2|-47|-11|-63|-32|25|10|78|53|40|-5|-26|23|-49|-11|30|-5|2|-36|55|27|
23|36|19|86|-6|-20|-56|-24|7|37|26|-19|18|22|-30|-18|-79|-80|-43|-13|25|-22|-4|18|-52|-22|-28|50|0|
-56|-35|-110|-4|-4|-19|10|-28|-13|-3|59|20|15|36|32|3|-62|-17|26|-32|71|-15|56|58|84|14|-34|6|-21|
30|47|-23|47|-69|-41|-17|-15|59|37|21|16|-7|11|15|23|66|4|4|-7|35|5|27|28|3|42|13|-29|-54|-56|7|30|
32|-47|-8|34|-41|-27|-28|-24|51|-10|10|-41|15|33|14|27|-17|5|-18|-78|-35|-46|16|22|-21|5|-109|-76|
-72|-23|6|8|12|12|14|-22|-21|28|7|6|24|67|22|4|55|-38|-12|18|55|31|-37|-45|25|15|20|31|32|-35|-52|
-87|-64|32|-29|34|1|-17|0|-64|-25|-45|-26|-15|-40|1|-26|-5|-26|2|5|-10|7|-21|-98|-35|-38|26|-21|53|
37|-25|27|-22|-39|-58|-43|61|27|56|-9|39|57|-7|29|-28|18|-27|-118|-75|-87|-13|62|69|-1|-47|-20|-53|
-23|4|48|75|-19|-21|-61|-53|8|-12|40|23|1|-28|-43|31|-18|-16|-52|-56|-12|-37|26|33|2|52|18|-26|3|10|
5|-50|39|-30|-7|13|-25|58|7|59|-7|-15|44|-6|-2|8|-25|18|-32|52|-23|-18|-35|-23|20|-57|48|19|3|57|
-73|-8|-36|-72|-10|-35|21|0|49|-39|-43|16|-61|21|-6|-53|-1|-40|-5|-73|13|79|57|34|-32|-14|-43|-8|65|
3|70|14|74|71|-29|-19|-39|-60|-32|-25|8|-34|-49|-10|-1|33|-52|-41|-11|-56|-52|-15|33|-7|38|18|-44|
-27|-71|-40|-5|-22|51|-23|-28|-70|-35|-7|-26|0|23|3|79|-10|41|-35|-4|-21|-36|16|2|-5|-15|18|2|0|46|
-10|-18|8|-20|16|9|3|-1|-11|5|-35|6|-20|-36|-73|-26|-12|-68|-6|-71|1|71|15|36|-22|17|53|-9|91|25|33|
23|-48|-16|-35|-21|-46|-1|94|-23|-26|-23|48|33|8|69|-6|-2|-3|-21|17|31|6|-6|-5|55|36|-20|-47|5|33|4|
15|1|-63|-50|-28|18|-37|-45|-30|-43|-19|-84|37|-6|19|17|-17|25|-46|-23|-105|-13|11|-36|48|-70|-63|
-15|19|66|44|39|-11|-43|23|-27|16|45|61|37|-59|-3|-19|-46|4|46|115|53|-29|-2|7|35|-30|36|19|8|0|-42|
16|19|49|48|62|64|-82|-20|-109|-68|5|-26|50|42|-5|-5|13|40|2|70|42|39|31|17|15|18|94|131|10|20|-38|
17|-11|-40|10|10|58|2|-48|10|-72|-8|12|-12|9|-11|-7|-51|-34|47|-1|43|-62|-55|-21|-80|1|-50|62|-2|35|
57|-16|-58|-37|-14|-27|-63|-42|-54|-65|7|-41|77|23|63|65|-13|14|-16|44|64|45|37|-48|2|-29|52|-9|59|
64|9|14|-6|-5|1|39|21|21|-3|21|-23|29|-25|33|16|6|68|-16|-25|-39|-32|-46|-45|-52|-45|-4|5|-76|22|-9|
55|-37|-36|30|-75|-2|-34|-40|26|38|77|6|-3|-2|20|70|-1|39|36|-9|-41|-40|35|46|57|18|-23|-35|-2|-2|
-28|10|14|14|42|-11|5|-15|8|95|35|40|-13|-28|41|-8|-23|-17|21|57|18|46|-29|-4|45|-25|67|43|55|16|
-22|-35|-70|7|20|38|32|7|-17|-86|3|70|22|3|-21|1|6|-2|15|44|43|32|47|19|-23|-23|11|44|19|0|45|-7|-7|
20|-4|23|-41|46|-20|28|29|-34|-5|-42|21|55|-29|5|-51|-70|-10|-11|23|-7|-31|-30|-29|-7|13|75|42|-9|4|
-26|-13|-43|11|-11|26|-24|-94|-37|-36|-56|-16|-40|37|-21|17|36|-4|62|32|32|9|-67|-25|-63|-61|-44|31|
39|26|45|-88|-36|40|31|38|7|32|-17|-11|17|-69|-8|17|-4|-9|-57|-53|-62|-18|23|-20|1|-14|29|-69|-61|
-19|-9|74|33|-16|-14|-83|-31|-24|-3|16|-13|3|-5|-41|-49|27|43|8|41|-10|-6|26|27|99|45|27|-29|-43|
-52|-71|-76|-65|10|10|-40|-2|-62|-53|-14|28|61|-45|-14|-19|-57|-17|-53|-37|-73|11|6|-28|28|-8|-13|
-24|3|34|53|4|-10|-44|9|-69|50|5|60|41|46|7|-23|-30|21|44|2|20|75|-70|-23|48|71|90|74|24|57|22|83|7|
24|46|-2|35|24|31|-2|9|19|-5|13|-13|-14|-54|-55|5|0|4|-5|-4|-10|-34|53|-8|24|67|47|88|32|33|10|22|
38|3|-5|-69|-31|-51|-58|8|5|-19|49|7|-49|-75|-23|-33|-7|29|39|51|3|31|29|3|41|17|-30|10|-67|23|-11|
26|-39|-40|-51|-53|-31|-37|23|103|39|52|-25|-3|-34|-61|-11|-55|24|30|-22|54|-7|74|6|38|64|6|-40|-9|
-50|-29|-29|-38|4|70|59|-23|31|-8|23|31|50|93|-42|-15|-56|3|-16|-8|69|-37|8|-15|-18|36|-21|68|-37|
-14|-46|-93|-22|-68|33|40|-10|50|-32|-7|-6|0|5|17|-28|-58|-4|-18|-8|87|22|46|11|41|7|-7|-42|-35|9|
-5|-39|14|15|54|17|14|-3|-11|2|-50|-67|4|-49|15|40|26|21|-6|16|-73|-12|-33|-17|40|-13|-20|-7|-1|-41|
-63|-13|26|-17|-15|-44|-9|-21|76|29|0|31|-54|-23|-40|-69|-44|-60|32|-12|-39|-10|-22|6|-44|-1|-3|-20|
12|-33|-25|6|14|-11|23|68|-54|11|17|23|30|-40|-59|-48|-26|-40|-60|-17|-52|-8|21|-41|-22|-40|-1|17|
44|88|-4|33|12|20|17|-4|0|28|21|-75|-44|-28|-22|-32|-25|3|-7|-54|-52|-81|5|9|-28|22|-32|-4|-15|-71|
12|6|50|26|-35|-34|-108|-35|-47|-11|27|-36|29|-19|-49|-8|-4|-20|-14|-29|-42|-49|-36|-87|-5|24|-1|
111|5|-12|-33|22|21|64|75|33|4|-28|8|86|22|47|3|7|-10|-35|9|-42|5|27|44|35|-57|3|1|46|32|59|60|-22|
-37|-21|16|13|-54|0|53|34|9|-21|-22|35|96|121|-9|31|-33|-18|-8|-48|-35|-20|13|10|26|30|14|52|31|35|
13|-8|67|33|93|19|71|60|-26|-8|-28|-67|-5|29|75|62|69|19|-12|32|-48|2|39|47|105|-49|7|19|19|36|-38|
21|-10|43|72|-53|41|28|-3|0|11|7|-30|-7|49|47|47|51|55|28|-20|28|-8|-30|-13|-8|20|19|-29|-31|43|12|
-5|29|-25|25|-45|9|-36|39|52|5|57|-7|-43|46|54|70|29|26|51|29|88|26|26|44|4|13|-76|-43|-54|-53|-24|
-53|52|9|-17|-35|-12|75|73|64|82|103|67|-23|8|-56|8|8|-31|66|-8|-46|27|-14|-37|-25|-38|-22|-15|6|
-31|34|15|29|-2|-41|-6|-81|-62|-10|32|58|-23|-23|17|-27|11|20|4|-16|-37|-35|-87|-12|-16|1|-11|-47|
30|-56|62|-12|-49|1|19|73|-1|42|-1|-94|-18|-81|52|-51|-48|33|-66|-30|-63|-82|24|0|-4|-22|14|-20|-26|
84|-30|13|-3|51|1|-20|-12|-6|15|-7|-59|-30|-57|3|30|20|48|30|-1|-50|-44|-28|-6|107|8|23|60|11|22|
-16|8|95|32|56|-17|-14|-37|4|0|-21|78|-3|-8|-15|-19|-39|-16|-31|31|62|38|-4|25|-7|-13|44|12|31|-42|
-13|26|-58|-10|25|19|14|-24|-33|-71|-54|-49|-15|25|-9|-23|-26|-1|-20|14|61|-5|42|37|1|-34|-26|12|
-23|81|68|7|63|-16|3|6|-79|33|24|-14|-46|-65|8|1|67|-8|-53|-26|-90|-17|-26|49|-5|7|19|-6|1|-24|-13|
45|-61|27|-19|10|27|-22|27|-14|76|36|-25|25|-46|3|-33|44|43|-10|25|2|64|-21|-45|32|35|-21|-63|-118|
-40|-64|44|7|7|31|-1|11|-12|-7|16|39|101|29|52|45|25|24|36|69|-7|6|20|-69|0|-46|-27|5|-1|45|3|47|-9|
50|43|30|48|-14|-41|6|-58|-52|7|53|-2|-44|7|-61|6|22|68|89|46|74|46|15|21|58|71|23|8|17|-45|-2|4|78|
39|26|58|19|-11|-19|-7|67|26|37|-18|3|52|-34|-14|-16|-30|-59|17|61|-69|-75|-48|18|-6|-10|7|-36|-38|
-23|-40|21|-27|-3|-20|9|-2|-4|-19|22|24|-53|-34|63|-2|12|-25|-17|83|35|53|1|10|22|11|73|-11|29|16|5|
10|-36|33|0|84|35|6|-4|-3|-21|-2|24|74|-1|9|-33|-10|-14|-24|4|-48|10|31|-46|-39|-1|-24|-53|-42|18|
-44|18|-12|-19|26|12|10|44|4|8|-59|47|-13|55|57|20|64|-24|7|46|-15|14|-26|-23|-16|1|12|44|94|27|21|
8|23|38|-25|35|-13|11|25|-49|-9|-22|-82|16|30|13|33|96|-58|-83|-20|-29|36|25|10|0|-32|27|-12|31|46|
37|45|-3|-46|-12|-5|41|25|61|23|3|-12|-78|-2|-37|24|13|-16|22|-11|-14|-12|-15|9|-65|10|-44|-62|-13|
-54|-11|-2|54|50|-57|-11|-64|-20|6|-4|5|33|50|-19|-3|46|65|76|-30|26|47|2|8|-24|57|32|-2|-12|-82|
-70|-82|3|21|-4|27|-11|-23|-68|-64|-36|-28|24|-30|-45|6|-79|30|2|8|31|14|34|-16|20|-47|-13|27|17|3|
-30|-2|6|-78|48|-13|29|88|-63|18|18|5|1|27|5|-66|-24|-81|-7|1|-64|41|9|-17|-43|-88|-54|-70|45|-37|
-17|-4|-3|17|43|54|32|30|24|-27|25|-15|-110|8|-62|9|14|8|75|2|39|12|-28|7|30|-6|2|-22|-41|-55|-67|
-75|-39|-31|-43|-36|-30|-20|-51|-15|12|-59|8|28|47|-6|-25|34|-8|40|15|-16|-8|1|22|11|43|6|-59|-28|
-59|-7|-16|51|41|-42|5|-60|-20|36|-64|7|-31|-6|-26|-41|14|-7|33|-7|-33|-34|-54|-26|-10|-13|23|23|-4|
-18|-29|-70|-38|6|-58|-17|-39|-33|32|52|80|85|58|88|-34|-48|-95|-9|22|46|55|-16|22|-29|-37|15|33|
113|-4|33|-11|-61|-36|-26|28|-40|-31|9|-85|-93|-50|-33|-14|-24|55|27|51|-53|-56|12|-3|28|26|11|37|
-47|26|-15|-21|19|-6|-1|-75|11|-29|-27|-11|-4|40|-43|-14|-23|-29|69|-40|-1|30|45|94|-39|-18|-34|43|
68|49|9|-90|-29|-37|-38|-9|10|54|2|-94|-50|-62|-42|-19|0|38|-8|34|-14|21|54|24|49|-7|15|0|-78|18|
-16|63|13|22|33|-15|38|-2|20|3|31|38|-19|-42|-82|-65|10|-28|36|15|-1|9|-27|47|1|23|-14|-54|27|-59|
-35|-32|-38|47|10|3|-44|-52|-26|-37|61|40|56|-1|-30|-54|-17|38|-1|18|48|42|17|-55|-39|0|29|51|28|37|
17|-37|1|-34|29|-29|-27|4|-91|-19|-12|19|21|27|8|-91|-69|-70|-75|2|-20|-15|-42|1|22|-16|20|-91|-41|
6|15|59|-11|-2|-22|-22|56|39|40|0|-19|-68|-94|-25|-33|-24|-47|-34|-4|-36|-31|-61|-33|40|-15|1|-33|
36|20|-8|10|15|72|62|16|59|20|54|55|67|101|-7|19|22|59|20|33|58|-30|30|34|14|44|7|50|69|24|-14|-20|
17|26|21|67|36|-7|-87|30|-5|-28|-31|-42|-3|-52|-35|-14|-12|55|23|60|1|-39|-8|-27|6|22|14|103|36|54|
-8|-29|-34|-27|6|-13|-1|8|-21|13|-34|15|-62|-6|10|-35|9|-23|-30|2|60|-10|-78|-33|-45|-26|28|-38|64|
27|1|-59|-24|19|-32|24|19|-15|32|-61|-2|5|8|-4|-54|72|45|-46|-19|-9|42|-30|23|49|-13|73|-51|20|-9|
22|21|-25|-38|-100|-86|-10|-70|-41|-1|12|-32|-61|-1|-11|6|-15|22|3|-45|13|-66|-15|2|-19|44|-1|31|12|
-40|63|32|61|-17|6|10|-55|21|-26|61|75|13|44|6|29|24|-67|54|-1|44|39|-16|-16|-62|22|45|34|62|28|41|
-50|-32|-28|-21|15|-14|32|-10|-45|-54|-59|2|35|34|8|-30|-20|-57|-33|17|-20|27|-40|-45|-86|-24|6|-8|
69|7|-10|-93|-105|-26|-15|26|32|35|-4|-53|-49|0|-18|6|29|19|-49|-12|-6|23|78|28|67|-12|10|-39|-38|
-9|-47|-21|18|-4|-11|-88|11|11|-21|30|-2|-60|13|8|7|-44|28|40|-36|-36|7|6|4|-2|12|-23|4|-64|46|-45|
7|20|10|85|-9|25|0|-70|27|-51|4|2|-47|13|-74|29|-55|29|36|-39|80|-2|-7|-8|46|57|-25|44|72|11|-29|
-82|-23|-44|23|36|-12|29|-12|-2|0|50|98|12|12|29|23|50|-50|23|-42|7|58|-5|6|-51|92|11|-27|-27|-18|4|
-20|16|47|6|-12|-7|20|23|-21|43|28|41|77|55|49|-43|31|0|-5|-4|2|36|-21|-43|-47|-53|-14|-8|14|-34|10|
33|7|25|35|47|16|-33|62|-61|-50|-19|-46|39|22|42|-4|-34|-30|-39|47|31|11|-2|-48|20|-30|-5|-32|-26|
58|-14|-21|-22|-40|-25|-31|8|-13|87|67|-20|105|9|36|45|61|14|-4|54|4|34|21|-13|14|-15|-19|-62|-30|
12|17|41|34|9|28|-35|-13|-17|4|-6|-7|8|-100|-97|-70|-1|39|-17|-39|-32|0|-22|-23|-6|-33|-41|-1|-23|
64|6|30|51|9|57|-41|47|25|35|-12|-17|-15|-12|-24|-29|-69|6|-43|10|68|21|4|-7|-11|-59|7|64|-2|-1|-65|
-28|-13|-26|21|-7|36|-25|-29|-11|-26|7|35|-52|32|-31|31|4|-24|-79|-42|4|40|56|-17|0|-38|13|69|-25|
-74|-15|-89|-54|-20|2|-60|-60|45|-2|55|28|38|13|-27|94|66|71|69|10|24|-70|-5|-12|8|1|-18|-33|-20|
-32|77|29|18|-34|-49|-25|-26|-8|-36|32|-43|-18|53|-4|28|11|37|85|-3|-33|-29|52|21|18|21|7|35|-51|
-22|-2|-44|15|-46|-13|1|-29|22|-40|-35|-2|30|43|-39|-47|-69|-47|-10|-3|38|-32|-31|39|-11|25|-40|-6|
-24|22|24|-32|6|-21|17|33|16|38|3|41|-31|-6|36|43|80|43|-26|13|-28|8|17|53|1|5|22|-29|-8|56|39|9|
-29|63|6|-5|-36|-17|29|93|44|68|12|26|-17|-32|12|28|9|-58|-36|-31|3|-17|-19|-3|-30|-48|-14|-54|-22|
-84|-28|6|27|102|-22|-60|-70|-46|15|-61|30|-46|-70|-42|-47|-6|-17|-25|-30|-18|-33|-45|15|-44|20|9|5|
56|-2|-39|14|-30|2|-76|-5|-54|9|-45|-33|8|-48|4|46|4|-30|-88|1|7|-2|53|-42|85|-6|-16|21|-96|39|-12|
-34|17|-42|-13|-55|-25|-9|-18|12|-5|-2|14|-22|47|17|48|-67|-9|-4|-27|38|-4|45|26|25|30|-37|-4|17|
-39|-19|31|36|-25|29|-72|-48|-32|-74|37|31|2|12|-48|13|5|86|63|8|-19|-39|-22|38|11|52|-19|55|0|-15|
-68|-36|43|-32|-31|-20|-11|4|-44|-17|4|35|48|-32|60|-26|-23|-3|23|75|10|0|-2|-13|25|-38|-16|23|-43|
-9|-17|41|-18|-23|-21|9|20|-20|-40|-55|2|15|-24|13|-11|-12|-6|2|47|24|-37|-58|-10|0|-41|-20|23|16|
38|-39|-2|-6|-41|-54|-39|30|48|17|17|-24|42|-29|-13|-57|34|21|11|-13|-27|-14|41|21|22|67|33|2|-15|
11|-26|32|43|18|55|14|8|-28|15|29|2|41|22|28|-23|-42|38|26|18|37|-24|-7|-13|28|5|59|28|2|0|-75|-40|
18|43|119|7|46|32|80|3|-88|4|35|-13|-29|-106|-37|-65|-2|26|35|77|-7|34|-25|-6|-49|-24|-17|-24|-72|
22|-39|23|-35|-23|-23|12|32|13|15|18|47|55|33|25|-34|-25|0|-20|47|55|46|92|10|-47|-35|26|-12|33|83|
-9|38|11|19|-24|1|6|-17|-35|9|16|-45|-30|41|30|-11|-4|-55|28|-2|3|33|29|63|0|2|-49|15|68|27|77|-40|
-7|-7|-77|21|-22|33|55|2|42|-78|-19|-78|-41|23|-5|27|-68|-62|-71|-59|18|26|92|17|-3|-30|-44|-5|-15|
28|73|-14|61|-34|36|-16|-26|18|22|84|40|35|-3|-77|-25|26|58|29|-32|-50|-80|-19|10|27|63|-42|37|-64|
-32|4|31|86|20|26|-1|-27|8|11|-11|4|-59|-17|4|42|-37|3|-29|-51|-26|-18|-19|-9|9|71|-25|33|-1|-16|72|
-21|-39|-6|-24|0|46|8|29|-1|-24|12|1|19|8|-4|-10|25|3|-7|-4|-26|21|-60|-21|-40|-16|10|-13|65|-3|-54|
-8|-27|-2|-1|26|-11|18|49|-16|42|-37|51|-15|45|30|18|4|-30|-82|68|-12|75|10|48|-3|-24|32|-23|57|3|9|
51|0|-12|2|107|101|15|78|2|-18|-35|-8|54|48|51|-34|-33|-22|-75|17|33|27|-7|-37|0|-40|46|-23|8|44|25|
2|7|4|20|-35|-17|9|15|10|-39|35|-30|-17|-16|39|103|-3|-7|-29|-28|-6|-7|80|21|58|-19|-40|19|-43|10|
-31|-21|-59|-56|35|17|19|34|-24|27|15|32|-21|-20|52|27|62|58|20|-2|-41|27|8|72|-10|-38|31|-10|46|15|
3|41|2|-35|-14|5|-16|34|37|-21|5|-1|-17|-26|-55|7|14|13|58|-71|2|-6|-21|-4|-48|43|-14|-40|-10|-64|
11|-1|80|57|-22|-51|-86|-19|-32|-7|20|-20|34|-9|25|46|12|-21|-18|14|78|44|16|-24|28|11|27|53|-22|
-22|-42|-4|-30|-45|58|-27|41|-42|-27|-21|-21|67|9|3|-10|-62|-41|-84|-34|-6|44|73|11|5|5|12|25|29|12|
32|21|-12|-40|2|-50|-9|25|-38|-34|-41|-27|-24|-10|-9|-47|45|-20|-47|-7|-68|72|6|50|5|6|71|-12|15|
-27|3|43|-21|0|12|45|12|40|73|32|52|20|16|15|17|28|38|22|35|-12|-14|-40|19|30|-17|34|-15|-65|-66|
-43|23|15|81|40|16|-22|-127|-44|-7|87|-7|26|-17|1|52|-40|-24|39|48|85|-20|9|3|-18|45|-28|33|30|-17|
19|-32|10|25|17|13|-46|-16|-105|-64|11|20|50|38|46|42|-54|-43|-99|-17|-8|-33|11|-24|19|3|11|-43|-91|
-10|-60|-45|-53|-73|-1|-22|47|73|22|-6|-68|15|-41|-31|-54|-1|68|16|3|-47|-29|40|-5|36|20|20|9|15|62|
6|44|11|-32|21|-96|-81|-80|9|18|-11|13|-85|-95|-64|-48|-8|-24|8|21|-7|37|-18|31|40|38|29|-10|15|-44|
-28|49|16|13|-16|-15|-80|-23|-15|26|9|15|29|41|6|47|40|94|72|17|31|-23|39|-10|-48|98|24|91|2|6|-9|
13|36|25|47|31|20|25|5|43|30|1|17|25|26|-66|-2|38|29|29|-14|-15|-2|4|17|-30|22|-37|-29|-7|-7|45|13|
0|33|-26|55|49|71|67|24|49|13|21|-30|-31|-18|-14|-22|-56|45|13|44|69|-39|-27|-59|17|55|-4|-9|-17|-6|
-35|-100|-42|17|64|16|-57|28|-64|-19|-34|-10|22|-17|26|-29|-21|-18|-69|24|6|39|-41|-13|-14|-23|91|
-6|21|76|33|41|50|8|12|-17|20|14|46|-51|-42|12|-30|43|-16|40|57|-42|22|0|21|15|2|56|15|23|30|18|20|
-12|44|46|1|7|-14|-1|-35|49|77|15|67|-34|12|19|-20|-13|3|84|64|21|-54|-26|81|9|59|-12|-77|-35|-75|3|
-18|53|28|-32|-4|-71|-18|-54|-36|42|-32|-35|-70|-59|-52|-54|23|16|1|-10|-48|24|-22|-14|2|50|68|-15|
4|7|27|104|22|82|12|-1|-16|-83|-37|-25|13|-4|4|35|-14|17|-47|-34|10|8|4|-11|-38|0|-23|12|-19|-17|-5|
-26|1|11|48|0|16|40|18|64|2|-52|-18|-52|26|13|-27|-35|-25|41|-42|31|12|38|3|5|16|58|36|29|60|81|54|
-10|-65|-62|-56|-21|51|16|23|8|-21|-15|-19|41|31|4|12|22|25|-2|-3|28|28|8|-44|0|-12|-54|29|10|19|45|
-23|-49|-57|0|2|34|20|16|-4|-93|-70|-37|4|79|-37|22|-72|-70|-25|-3|-17|-23|47|100|15|-3|-5|-12|-44|
-26|0|-8|-1|-25|-62|-6|18|34|39|25|31|-23|69|-42|48|14|19|14|-61|2|-58|-49|-65|-22|4|-81|-23|13|-46|
1|-16|29|30|-7|12|-38|3|-16|17|38|40|37|-18|6|-31|-7|22|-8|28|-65|-53|27|-21|28|55|68|28|0|-8|-33|
27|-7|-50|13|-30|4|-37|-18|25|1|59|29|52|45|-48|-31|-81|16|20|23|27|-9|54|57|50|88|-3|24|-44|2|6|
-25|-20|-28|38|30|33|2|-110|-19|-64|-85|-82|-91|-46|-66|-22|-46|6|8|-11|28|29|-12|-28|-11|94|91|27|
-58|-48|34|-4|32|28|-24|17|-81|8|28|-52|0|-39|10|-25|18|-8|-87|-52|-55|14|7|18|-15|23|42|-36|-2|-2|
8|32|26|-17|13|-5|17|12|40|7|-38|-29|-73|-21|-30|-35|-47|-60|43|-17|-96|-42|-17|36|-4|0|-49|-43|-42|
-30|9|18|10|12|5|67|-8|-13|-1|-60|36|-44|-43|-48|-58|28|-2|7|45|62|22|2|-14|-80|-31|-19|51|99|-28|
-4|-20|-66|-23|-102|19|-45|18|43|-57|-1|-36|8|-17|-31|59|-62|23|-7|0|45|27|42|32|17|-51|-33|42|-24|
-19|-8|-45|-38|-29|8|79|65|67|10|11|24|-7|45|33|24|-4|50|30|-8|24|13|86|49|8|-39|-66|-21|14|92|38|
-29|-6|-33|35|-66|-38|38|-34|106|-15|-31|-30|-25|12|-68|40|77|5|-2|-19|71|-18|-7|15|33|109|18|-2|-5|
13|57|14|61|60|-36|-67|-72|-27|-25|14|31|45|62|-70|-49|0|-55|47|-6|-31|-75|-55|-6|-59|5|-22|19|2|
-69|-57|-38|-23|34|-8|63|6|2|-35|-42|57|-17|-28|20|45|30|-57|41|22|36|-4|-40|-7|-21|58|51|-25|25|2|
9|-13|14|-27|-60|75|76|117|45|12|41|7|-60|-42|-17|43|-21|28|-65|-53|18|-32|58|18|-21|-64|-75|-9|-59|
24|54|44|74|-8|-18|-33|48|84|23|69|-26|-2|-8|-7|40|4|27|11|4|-34|-69|-26|-31|-43|12|-5|48|-32|22|
-35|-39|50|-2|31|-6|-26|40|27|43|-23|23|0|4|22|-58|-20|-20|22|22|-35|12|6|58|7|-75|49|16|-36|-72|
-64|-57|-60|73|29|22|-12|-85|-5|-25|-9|9|-30|51|-4|66|49|31|48|58|36|-33|-67|-32|-25|51|20|35|60|34|
27|33|68|23|35|17|-5|35|41|37|-30|-93|-11|-30|1|-13|-37|-17|-35|-43|-64|-22|-10|-9|-9|-39|-27|21|-6|
39|5|-37|-38|-21|-2|-96|11|11|39|52|-8|3|-68|41|7|-13|68|-34|55|23|18|10|-36|4|-25|28|20|-64|-25|
-38|-11|41|42|17|-65|22|-7|30|48|5|-7|-46|-48|-29|-16|-7|-44|28|54|-25|47|-27|30|27|15|35|20|67|39|
22|32|19|61|-28|23|40|-15|-16|-25|26|15|-2|36|-91|-37|-102|-27|-46|-25|27|-40|2|-8|-77|-58|-25|57|
74|63|47|-46|48|-18|22|20|-15|64|-36|-11|-49|0|21|-8|78|47|-51|-66|-36|71|51|86|49|-5|41|-59|0|4|
-25|17|-10|-15|6|-29|46|-24|40|21|49|1|-39|53|-25|-58|-20|45|58|-15|10|-45|-57|-19|-35|48|10|-22|-6|
-32|-21|-11|-4|16|91|90|-32|-21|-47|12|42|-18|15|-27|39|-20|-22|16|22|41|75|34|65|30|42|23|47|41|2|
-6|-23|-33|10|15|-7|-21|56|10|-29|-24|15|92|28|-3|37|16|-7|-69|0|5|-4|8|-11|51|17|44|-8|-4|63|-11|
-4|-29|-4|27|-52|43|13|21|-18|-41|11|-45|-4|11|5|8|-17|-55|-29|-44|-11|-2|41|-56|-29|-43|-47|-12|
-22|29|-5|44|66|-9|7|29|13|35|9|65|10|11|12|-22|2|66|66|68|-15|8|-104|-44|17|28|39|11|-4|-11|-23|34|
13|82|1|19|39|-48|-18|-32|44|99|52|36|-88|-44|-41|-85|-2|28|12|-39|-39|-80|-73|-2|-4|34|-28|-28|-31|
-67|-64|-46|4|28|-20|0|-38|-60|2|-49|16|-41|25|-20|25|28|45|66|-3|-49|-20|-23|-10|-69|7|57|-21|29|
-55|-6|-13|-41|1|-21|4|-1|7|22|21|48|-34|-17|-17|22|-27|-60|16|-32|-50|-27|-20|13|-71|-51|-100|-38|
13|-5|57|60|33|-1|-50|-24|-37|22|-16|-62|0|-10|-26|-36|-5|29|-1|29|27|-18|-14|-63|29|13|16|-31|15|
-7|-15|-56|-34|18|32|-48|-30|3|7|-24|3|28|11|17|-10|-66|-30|2|38|-4|8|-19|-53|-43|-82|-16|77|1|40|
-19|-8|2|-20|23|-20|-17|-19|-28|-17|-78|-12|-5|38|45|8|62|35|27|-16|21|-7|-34|22|-16|-17|-6|-54|-10|
20|22|1|-50|19|-41|56|-24|-9|38|-15|27|-41|-15|43|-46|44|42|60|-31|-35|9|-27|-38|-89|-10|34|32|43|
22|41|6|22|35|6|17|-19|-70|30|-43|20|23|23|13|-61|-12|-68|-17|-9|-62|32|-20|6|6|-65|31|50|62|62|2|
-31|-95|29|9|69|67|72|100|40|90|-17|-15|-42|-7|23|-59|-42|46|10|55|25|88|61|5|54|24|9|-14|-48|44|7|
-25|-19|-23|-15|-60|-4|30|-14|-10|-2|54|-17|50|32|2|56|-47|8|-18|-2|-46|28|60|-61|-10|-11|-9|29|69|
47|44|-2|7|-23|39|-30|34|25|-3|67|24|38|18|52|73|-51|28|-46|-39|-40|-59|-20|-44|16|-63|-46|-6|-42|
17|-19|17|32|3|-13|-46|46|-16|-35|5|-2|32|-23|-18|50|-6|-32|-22|-29|14|3|21|-31|8|-33|-59|-7|14|4|
-31|22|15|-22|52|-2|-77|-73|-5|-17|-34|29|21|-26|28|-48|23|-60|3|28|-5|67|92|37|11|12|31|72|72|1|
-87|-64|-56|7|6|21|13|-33|9|-38|4|45|30|101|49|59|-2|-50|-15|-66|29|16|22|56|-17|10|-18|-19|-15|70|
79|22|-44|-57|-20|38|-40|-14|-25|-39|-9|-42|20|-29|-5|-9|-56|19|-62|-43|16|41|29|5|-31|-26|-45|-72|
23|-14|12|48|46|27|4|-46|37|75|90|103|-21|47|-4|-43|-15|-19|30|30|-12|-28|-48|27|0|76|38|63|64|-16|
36|-9|36|54|37|44|14|26|-21|-90|-14|-19|35|-8|-30|-8|-75|32|17|57|25|-3|0|0|35|50|43|69|-17|17|-15|
-53|-64|-66|27|18|-30|-36|-59|-11|-42|6|32|47|66|14|11|-5|-1|0|-41|19|-48|-49|-10|-14|12|-47|12|14|
10|76|-37|-33|-30|38|42|8|12|-11|-53|-40|-51|-75|-68|-29|-37|-18|-19|-40|0|-30|0|33|-19|-39|-78|-15|
-6|-44|12|6|21|37|16|8|-6|-1|-27|50|14|-6|-16|0|25|-5|19|25|-11|-7|-23|-72|-13|-66|-21|7|60|59|-49|
9|-24|21|7|29|59|-50|-32|-94|7|69|35|81|51|25|-13|-33|38|55|47|9|-9|54|0|13|7|33|-7|-24|-6|-80|-97|
-63|-54|50|38|64|-55|-59|-32|-88|-42|-11|24|76|21|-13|-85|-35|-10|-10|8|-36|23|-31|-40|20|-87|-42|
-81|-13|-29|-53|-21|-52|-4|50|74|65|30|23|-31|-41|18|4|73|-5|47|37|7|33|-55|60|51|63|6|-41|5|-22|46|
62|-34|19|3|24|25|16|12|25|64|45|22|0|-68|1|-1|17|-73|-29|38|-29|23|20|21|38|32|-2|-35|-5|39|27|7|
18|14|18|-12|6|13|35|22|27|66|30|14|-25|-24|58|50|80|21|8|-47|-55|14|-54|18|-3|26|35|-65|-44|-40|
-12|-13|8|32|-18|-35|-34|-48|-57|-34|20|-5|4|-18|25|23|-7|12|6|15|15|-48|-5|10|4|83|46|0|12|-28|-34|
10|17|3|32|50|28|29|-56|23|-13|20|6|21|-27|-60|-17|-13|22|49|-8|-6|-20|-31|-2|-30|32|-2|12|-1|-26|
-38|-42|17|40|19|57|-49|-1|24|-35|3|44|115|10|-33|-40|-56|-45|-34|34|51|30|35|-29|20|38|6|13|-36|24|
23|8|-49|31|31|34|83|35|-30|-48|-98|-60|14|47|23|8|49|-49|-72|-76|-49|26|27|13|-48|-86|-13|-51|29|
65|-9|36|-30|-46|-46|-38|-42|-80|88|8|-13|-1|-31|-3|-7|80|-9|-37|-6|-47|-17|-5|34|11|-38|37|-38|-21|
2|-74|11|-37|6|-6|7|61|7|69|44|77|62|46|55|-8|32|49|5|73|-21|-5|-6|-7|77|75|17|2|35|-24|-49|35|-5|8|
6|48|39|-25|-23|-61|-47|-38|-21|29|-2|26|-41|-40|17|-39|69|5|48|12|-39|-30|2|18|64|63|-10|-28|-66|
-22|-9|39|-52|21|-1|-30|16|11|59|50|64|60|-19|30|-99|-25|8|12|74|0|-21|-36|-32|-4|23|31|-8|-59|0|
-11|13|-1|72|45|29|-31|-45|-48|-20|-17|6|18|38|-13|-38|-33|-101|-48|-46|-7|-37|-17|40|-46|-37|20|42|
47|-8|96|17|-9|-34|-37|61|-5|19|-76|-23|-71|-49|31|46|-2|19|-65|9|-64|24|41|19|86|-15|1|-43|-57|37|
30|68|-1|-1|-8|-39|-35|-96|34|50|-28|31|-69|5|-41|9|11|-5|11|-39|-9|4|-10|45|9|34|28|-46|-34|-67|
-21|-26|29|20|40|34|-16|-15|-36|-22|27|14|5|-11|-4|9|-9|81|49|42|46|-22|7|-75|27|61|-30|-10|-73|-50|
-37|-91|-75|26|8|16|13|18|-29|-8|17|45|27|4|61|-24|14|-23|41|90|44|35|35|39|-31|-41|52|-35|-35|-11|
-1|48|47|12|-38|-14|-4|17|64|2|-7|-37|-9|-26|-68|49|-55|-68|-18|-44|-12|-29|18|70|36|78|-4|33|-51|5|
-6|8|16|-16|-10|15|-3|11|26|67|62|-5|4|-53|13|64|15|-1|-35|21|-5|-7|6|-40|70|-33|-9|-23|-34|-13|-56|
5|4|66|53|7|-8|-36|2|54|-34|-12|-81|-91|-45|-33|31|-37|8|-22|-34|-21|-38|31|-50|-47|-59|-93|-70|-46|
-75|-40|-11|62|42|48|-34|-21|-45|-39|41|19|47|26|16|22|12|-16|-34|-37|-26|-47|-6|-51|6|-46|-23|36|8|
-10|-4|-14|-18|-39|-26|2|29|41|-43|43|-28|-42|8|-54|9|-60|-69|-101|-73|49|33|86|-5|11|35|4|55|-28|
-17|-3|-52|-4|-115|-56|-4|26|30|20|44|-26|-7|-15|-51|43|33|51|23|-22|-10|-77|-18|15|45|98|-23|24|
-30|-26|-45|24|83|15|-35|-14|-25|-39|-104|-83|-17|-29|34|-27|49|23|11|48|-5|50|-5|25|13|-21|10|-31|
12|-26|21|47|-54|-5|-86|-70|-26|8|74|-3|0|4|45|42|-57|-31|24|2|-23|-23|4|-21|-2|3|21|23|-30|24|-36|
31|41|39|86|45|-29|-41|-35|-3|-27|24|22|-52|16|-9|2|28|23|3|-48|6|-25|-64|-5|-26|89|26|-19|-16|-65|
8|-38|-9|-13|-24|31|-71|13|-1|87|62|-41|-44|-16|-66|-57|-111|7|-13|43|8|11|12|-37|-2|-22|-15|11|-49|
13|2|45|17|18|54|-21|1|-65|28|42|46|51|52|57|34|9|-4|-30|21|7|-38|16|-30|-62|-122|-86|16|7|49|-21|
-37|-8|-49|5|-8|-52|-46|-64|-15|-29|-11|1|-18|41|-41|9|-30|3|-4|-3|32|23|-11|-35|-42|29|-30|31|-2|
25|-58|-70|21|-26|11|83|-4|57|-23|28|8|-3|31|-35|22|-21|18|-31|-21|4|-27|36|-31|-3|32|-35|-9|-47|
-38|-23|-72|-1|-43|9|-39|-67|-28|-22|16|62|17|-36|-86|31|10|37|21|-28|9|-74|-53|-56|14|67|13|45|-24|
-39|25|-18|24|-34|3|-2|-71|-33|-36|-9|28|-27|26|-34|-28|-21|-13|7|-16|42|12|26|1|-21|-20|-40|-35|
-11|6|-8|-74|5|30|-32|1|-24|1|-41|-4|-46|-7|52|-36|28|2|18|56|-10|-47|-48|-24|35|60|46|-23|62|26|2|
40|-3|109|44|42|46|-26|53|-1|19|64|27|37|13|29|64|-36|-1|-23|27|31|-19|10|-2|59|62|41|-1|-32|17|7|
-10|65|36|59|0|0|-63|-6|28|-1|55|-8|3|-49|-34|-45|-59|22|-3|-23|-3|-61|11|0|57|30|-33|5|-17|-8|8|
-17|17|3|1|-9|-78|-51|-93|-6|10|-21|-41|-44|0|-1|-54|-1|16|40|-31|-44|-25|-22|-35|-52|-7|-42|-23|1|
-26|16|-54|8|14|-70|-40|-16|24|-46|-32|3|16|52|9|27|29|-29|51|21|9|7|45|61|11|62|-5|77|24|50|75|-17|
-8|-29|-31|-9|-38|45|65|9|5|-91|-10|-38|-30|42|-19|-6|-95|-10|2|25|106|-25|5|23|1|25|10|30|46|63|65|
34|33|-5|5|16|-47|-10|-81|-60|-76|-75|49|-7|-3|-35|29|-16|-62|-65|-72|-26|14|-5|9|0|-44|-55|-81|-1|
-31|0|-53|-30|-52|-45|-15|-16|33|22|44|58|-55|-35|27|-50|30|-5|8|-6|66|31|10|7|20|20|-5|-14|-41|-64|
-2|55|43|41|3|-22|-64|2|16|31|34|20|-12|-27|-48|-26|-59|-7|-12|29|47|-8|3|-2|70|74|75|33|-1|9|15|57|
44|26|49|-26|-47|-25|-18|27|8|62|80|-40|-39|-48|2|-42|-48|46|18|13|-16|-20|0|-42|-1|-26|39|-21|-18|
-11|-36|15|-8|-25|24|-51|39|-4|22|-16|-76|21|1|-28|-43|-52|-4|-11|68|-32|-33|-6|-18|0|-44|11|40|-30|
24|-52|-19|-41|-9|62|99|76|53|-39|-39|-30|8|5|40|1|-48|14|-17|16|16|44|93|107|110|-13|-6|22|-9|31|
22|35|-6|-23|28|-2|3|46|59|59|-26|-36|-65|5|-31|-43|1|-26|-43|-38|-80|-8|-6|49|8|18|-13|-5|78|-49|
24|42|40|52|-22|-88|-73|-20|56|-6|-4|9|-3|-20|-25|46|60|74|3|9|31|-20|39|-10|46|33|9|20|25|-16|-7|
-23|35|-23|-9|-39|-45|-18|2|33|11|29|3|-56|-79|-73|-48|-20|-42|3|-5|-4|1|-24|-8|-4|4|5|57|45|-15|-5|
-86|-31|17|40|44|-18|-19|-19|7|68|29|58|-2|-7|-45|-36|-34|-31|11|41|64|45|-48|-12|-48|8|7|33|64|-34|
-25|-40|-12|62|25|41|-19|-54|-16|-28|-6|1|29|30|-62|11|-130|-60|7|-30|49|34|40|-50|-89|-57|-56|64|
22|49|9|-20|-7|-28|-14|22|-37|5|4|-60|-68|-88|-12|-12|55|27|67|26|-27|37|13|2|-3|-41|-70|-19|8|-9|
-48|12|6|34|-17|-10|-69|-43|37|-9|53|74|1|0|-20|6|26|77|69|-12|27|-34|-3|-17|5|78|-4|0|-2|-35|-3|
-45|-5|46|-14|35|-10|48|14|45|-9|-12|7|-25|-21|-87|4|62|-30|55|32|-14|-55|-28|50|40|33|80|31|33|-16|
17|7|6|41|-4|40|-46|9|47|-2|27|59|19|-5|-9|-1|-61|2|-11|13|37|-9|15|-65|-34|-14|7|46|43|-21|-46|23|
6|-57|13|-20|-34|46|29|19|-30|1|54|26|46|17|41|-42|-65|5|-34|86|82|43|6|-22|-6|-1|-7|4|-2|-28|-4|
-18|-31|2|15|-13|26|-8|-31|-44|-47|34|-39|22|36|20|51|-39|-22|-21|-16|24|-32|52|-54|-12|68|-46|-15|
23|12|40|8|12|-37|-14|-33|13|30|-9|-5|-9|15|36|-10|35|5|0|26|-10|-11|-9|5|-4|-23|2|-24|-4|-71|-28|
28|-41|27|-18|-20|-24|19|4|-55|52|27|39|30|-14|46|16|1|17|-28|9|-63|5|19|42|35|10|-2|-31|-20|23|-42|
15|21|87|-17|-34|-34|-36|9|19|-80|-32|6|26|-65|-27|-21|-15|28|-43|-43|-48|-51|-7|-16|-14|4|25|2|-67|
-4|-29|-32|-29|-43|80|-3|31|-17|-10|-3|-50|21|-20|-32|19|-70|-10|-78|10|62|-14|25|-28|28|58|59|58|
76|40|1|-42|-45|2|4|-37|-22|-27|-80|18|9|45|-9|-20|30|12|-24|-40|-28|-1|32|61|5|-2|-44|3|1|-19|37|
-16|31|63|13|15|-27|-38|-42|-21|-15|-34|62|90|41|69|36|72|21|32|47|11|-21|31|49|33|17|-40|-45|-28|
-76|-63|55|-31|51|-41|36|-15|-11|12|6|39|8|-31|21|-106|-45|-79|-4|-29|-26|23|-10|26|8|28|84|22|-37|
-1|-21|-15|-70|64|30|54|14|1|8|-2|26|30|2|96|-3|44|-38|-100|-34|-50|-17|-1|26|21|-20|35|-7|78|29|
-38|24|-41|9|-38|28|34|-38|-20|-66|16|38|-50|15|-9|80|40|-2|50|-8|33|-16|7|10|-39|-23|-40|-21|-9|21|
56|16|66|-3|-30|-46|-17|-6|26|30|42|-36|-13|-78|-60|-11|-10|33|-40|-30|-19|-2|61|9|35|-28|21|51|-88|
0|-18|28|31|22|24|-11|14|-57|-69|53|-34|24|-67|-29|19|-3|54|-31|33|-3|-49|-31|-11|1|-35|60|60|-16|2|
-45|-14|51|20|23|14|11|-35|-70|-5|-72|31|36|26|1|-70|-7|-43|2|22|16|40|-4|21|-9|21|11|29|35|-59|-26|
34|-41|2|-4|38|27|19|11|-32|-52|-35|-8|3|70|63|-44|26|-2|23|46|11|48|63|17|43|-26|14|27|-22|52|-18|
3|-33|11|29|0|58|5|18|-11|-48|13|-6|59|-19|-23|-18|-53|10|30|33|52|-28|18|15|20|-72|-24|4|-59|43|23|
27|29|36|65|-41|56|79|30|36|-4|3|-16|12|-11|-9|20|44|4|2|-28|-16|-17|12|-16|-2|43|-43|32|-8|-22|31|
-6|-32|-18|-13|-10|-1|15|-13|43|53|9|36|22|5|-14|30|4|3|65|-14|6|17|-51|70|-20|-13|-4|-57|-4|-59|18|
52|27|32|-31|0|-47|5|-2|11|21|-23|-28|-33|-12|20|20|10|-33|8|-36|-59|33|-25|62|58|50|61|-36|-3|-25|
36|71|-26|16|-43|-43|-24|42|16|42|40|29|-7|1|-57|57|42|38|52|49|-20|-46|-44|-33|-48|39|-43|-14|-32|
-83|-34|-21|39|23|33|24|-44|-23|-30|-25|-14|-74|-81|-92|-14|8|10|62|24|98|-28|-52|-53|-58|-4|21|3|
45|-24|-38|-83|13|23|-25|10|-26|41|22|-22|-9|-21|35|9|23|47|-25|35|-44|1|-6|-25|-17|-30|58|-15|-8|
37|10|73|-5|22|-63|-61|-37|-65|5|8|44|31|-49|-44|-74|-30|35|-46|15|-32|-54|-62|-47|33|-51|-1|-42|
-28|31|-63|-7|-64|-24|-26|-21|23|-24|74|51|62|63|41|15|-31|36|-28|-66|29|-24|-2|44|-15|-10|-54|8|10|
11|53|-17|48|-36|-84|-34|-65|1|42|52|-38|-49|-53|-36|-16|-5|28|43|-27|-7|-29|-34|-4|-9|39|-27|30|-5|
-28|42|24|66|-32|-25|-34|-14|2|8|35|24|-4|44|-43|-19|-19|-11|60|-22|4|-30|-42|-46|-50|-22|-47|-10|
26|-67|-37|-89|-52|-28|-42|3|-37|-32|-80|-39|-5|-28|-25|15|26|-16|-97|-47|-26|-16|-23|30|34|-26|6|
-22|-30|-34|-41|35|-12|21|-30|57|51|16|20|37|28|13|-23|4|-19|22|-8|-12|50|-11|3|-13|19|8|14|43|-29|
-19|26|-64|13|-14|27|19|-27|-1|-51|7|-16|43|82|24|45|33|-35|-8|-15|40|36|-13|-4|-60|0|0|59|35|-6|
-24|-19|27|-65|-8|41|93|65|29|-18|2|-6|-6|-66|-23|-50|-2|8|-33|-7|-74|-36|-32|-14|82|-21|10|-7|-24|
5|11|46|54|-4|-60|-81|-11|-20|-13|25|-45|30|-32|14|18|34|8|-40|42|-12|-3|-29|-95|38|68|13|-11|-45|
-70|-36|12|-27|13|8|-62|-49|-57|-61|-31|-2|28|9|-22|-57|-73|24|-20|47|68|16|13|-39|-13|-52|-72|-9|
-13|39|-31|-46|-6|3|58|-9|57|-16|12|-29|-43|-12|54|-6|59|-27|11|-49|-13|-90|-49|8|-48|37|-29|-35|
-19|-30|30|-5|28|-13|31|23|16|32|-30|-18|63|21|43|-42|-41|21|-3|3|-6|60|5|-20|-9|-51|3|-31|-35|-25|
-30|8|-29|39|9|2|54|6|-11|37|2|31|17|-7|-46|-9|-10|-49|23|-64|2|14|-35|8|-37|-10|11|38|52|-38|9|-3|
-27|36|-87|20|13|58|-22|-55|48|-17|-10|9|-6|67|17|33|-2|-20|-20|3|57|-33|-30|-12|-45|-3|-15|-24|-17|
-17|2|8|6|45|-2|-30|-11|34|-69|-10|-9|12|7|33|-20|-12|-15|-11|-50|52|16|25|-1|-22|36|-24|-21|11|9|
18|70|-8|-81|-45|-31|-46|18|-2|38|4|23|112|14|-12|59|14|39|-32|5|-44|-29|26|31|19|-4|23|-42|-69|4|
47|49|81|9|27|21|-42|-80|-17|2|32|46|32|45|-16|17|6|46|78|23|-35|-63|-58|-14|2|18|25|-15|18|1|45|-3|
-19|55|-21|17|19|-33|24|27|47|-21|33|-24|-52|-21|-82|-53|-9|1|63|22|45|-33|-49|-64|-53|17|-10|13|
-29|-102|27|0|11|14|38|43|27|23|-17|-2|24|-27|-12|31|38|-13|64|80|-2|9|25|-8|-11|31|40|-16|24|42|
-25|27|-96|-68|-50|-27|18|9|19|-6|7|-26|-54|35|-35|-15|5|-5|-5|-83|-38|-60|-29|36|-2|14|24|-14|9|13|
99|45|9|5|7|17|8|-14|-5|32|18|-23|0|-41|-35|32|34|32|-8|-3|-21|15|108|57|84|-5|27|38|-22|31|5|15|30|
-16|16|-61|-51|-17|3|111|61|63|4|-33|-36|-86|-44|-6|64|74|-2|-7|-72|18|-1|-35|16|-34|13|-37|22|46|
16|122|47|38|13|-2|-20|-40|22|25|61|61|-56|39|6|16|6|-6|85|-28|42|-22|-59|-23|-56|32|-14|9|3|18|65|
-13|41|34|29|8|-59|-62|-41|-37|13|3|15|-40|-32|11|45|47|20|51|55|15|51|6|9|12|7|-9|-32|47|-27|-14|
-6|-69|25|-24|-1|24|-54|24|-15|27|-11|17|62|-31|-9|-57|-51|28|-6|76|-40|-1|-59|-63|-5|-36|18|-4|10|
-2|-43|6|-27|12|20|33|35|-10|-3|-2|-15|24|-9|84|17|-41|6|-37|47|-13|-39|44|-17|33|38|22|-38|12|77|5|
28|14|16|-46|-84|22|-9|5|39|-16|37|3|88|-19|11|46|10|58|-17|-37|-9|16|20|25|40|16|-80|-36|53|72|53|
28|33|-68|-17|-7|50|79|-11|40|23|38|-4|25|26|-22|31|-9|-15|20|-57|-47|-52|19|57|6|-7|2|-16|0|-46|7|
-62|-13|-43|-39|-15|13|119|43|27|-16|-41|10|-5|32|15|53|43|-18|50|54|-3|72|-3|68|-11|35|-31|-35|24|
-29|83|81|-3|20|-34|25|-1|-37|46|33|61|16|79|5|-2|20|-4|13|20|-40|2|-31|23|-14|-12|6|9|0|-41|-23|65|
-15|74|4|38|11|-5|35|-14|91|27|14|1|-4|55|-13|47|-5|23|51|39|75|-13|-14|70|30|77|-11|28|-12|-17|28|
13|19|-30|28|22|-40|-10|-22|-35|21|88|103|15|24|-12|-26|37|-13|-12|-32|-66|-24|-59|41|-17|-22|3|-3|
-11|-14|-39|-60|-5|51|-41|-8|-37|-14|53|5|45|32|65|4|-33|0|-85|-2|26|7|-4|-34|32|40|-9|-37|-66|-2|
-46|-36|-21|-40|-32|-88|-18|56|10|-13|-32|30|14|39|-30|-35|8|-17|14|-24|-73|-31|-38|-16|30|-25|-20|
-20|7|15|84|48|10|40|-40|-49|-64|-39|4|-38|16|-34|2|20|-4|14|-5|80|16|-12|6|-62|-67|-36|26|39|-23|
19|-47|28|55|-11|20|18|0|19|-62|-23|-24|-20|10|20|40|-38|-9|-32|-10|-7|-64|23|-39|-31|-45|12|70|11|
67|61|65|20|-43|24|-50|-34|-21|-38|18|-46|-77|-44|-17|-11|-56|24|-6|-20|-14|-42|15|8|30|57|-113|-47|
-69|-23|15|-14|61|-18|-10|-37|-20|30|-3|81|-22|36|1|-38|32|10|51|27|28|30|-14|18|-42|-1|23|-9|32|5|
-26|3|66|48|59|67|63|18|-9|-54|-2|-11|42|45|48|22|18|28|0|40|39|-7|55|5|-3|13|-80|29|6|-6|38|-45|
-58|-46|-26|-29|29|23|17|14|-49|-43|-50|-96|18|-12|-10|46|-23|7|-57|79|36|8|75|14|56|-39|-38|52|49|
56|-33|-57|-16|-2|67|-2|-17|-38|-29|-10|-37|12|-21|-28|22|-7|17|-34|-103|-36|-3|-3|-16|40|34|-7|19|
-22|51|-7|16|25|-35|10|-34|28|26|-18|-24|-1|-4|-44|-89|-30|-13|60|37|41|-16|-96|-11|-31|17|16|-40|
50|-42|30|-13|14|39|-19|-20|-29|9|-18|-36|23|-15|-6|-5|40|5|-78|34|14|23|41|-34|-4|-12|-20|4|-42|37|
-17|41|-14|-65|7|42|45|16|45|20|-2|33|-56|-26|-4|7|90|17|24|-26|-66|4|-38|14|34|4|13|5|-71|-90|-33|
3|-4|59|-1|-32|-58|-31|-30|2|3|-23|1|-18|-9|-3|-53|3|-32|-60|26|-42|1|9|-44|-34|12|26|38|24|33|-10|
17|-44|-22|-49|-57|-5|-47|21|-14|-38|5|15|-5|-65|-37|-15|-11|84|-10|22|25|11|-4|-27|-12|-16|-18|4|
-45|-21|-60|-4|76|22|64|-2|43|31|-11|34|11|77|-30|1|1|34|12|38|90|73|43|16|-7|-65|-31|-6|26|-30|-37|
-9|-22|-19|-13|-5|2|49|-23|-69|8|38|21|11|10|76|-9|29|-46|-35|-3|3|18|13|-14|-46|-71|0|-28|17|25|74|
110|19|42|-32|-7|7|-22|28|-54|-20|-40|0|48|-34|64|19|48|-27|-22|-3|-43|16|34|22|67|-35|1|-14|12|19|
7|56|8|5|-40|-67|10|41|58|-43|1|10|-63|-19|-8|10|75|18|58|14|19|16|12|10|9|17|-11|-1|2|-30|-7|-14|
24|-11|-5|21|12|-9|-9|-11|69|-20|2|-76|-38|-5|-19|44|-44|-59|-37|-20|-1|-40|47|26|-26|2|-14|7|29|16|
-7|37|60|10|19|4|-65|-13|-30|-11|16|26|32|8|34|62|-11|43|20|97|49|17|51|-17|28|-6|30|0|-27|-19|-48|
-13|-48|43|62|5|-22|-37|14|10|-2|12|-20|24|-9|-20|53|16|66|14|43|49|-17|-6|21|79|36|26|34|0|-32|-79|
-106|48|-9|40|13|35|-25|-43|13|1|19|7|-63|-15|4|50|32|27|45|76|85|-36|-22|-77|-74|35|5|62|-29|-31|
-45|-74|-11|-19|14|29|-4|69|33|33|56|30|103|-10|10|40|-16|25|27|52|15|75|20|-2|13|-17|41|34|-1|16|
-28|8|-23|29|64|36|17|-22|-22|-32|-50|-40|-32|-26|-25|-54|-10|-64|-56|-71|-60|-45|14|2|-84|-47|35|
-17|35|41|55|51|86|34|-63|-35|-18|48|1|-32|-47|-21|10|31|7|65|39|25|8|-27|10|-16|44|21|58|30|-28|
-11|-70|-23|-16|-31|-4|34|25|-22|-33|35|-14|62|28|20|23|6|21|-18|-7|76|16|-24|-56|-13|-31|-20|10|
-13|-18|-33|-31|30|17|34|42|54|22|13|-10|-48|21|-14|42|71|41|68|-17|-24|-10|14|110|-21|13|-35|-13|2|
-14|63|86|63|54|31|44|0|54|34|15|14|5|30|-33|-44|8|46|59|-9|-37|-15|-39|-31|-69|-22|5|5|10|-62|10|
-79|-51|-44|24|62|7|-54|-30|-33|-16|-17|50|3|-43|-9|-41|0|-44|-18|109|-43|1|-30|-9|-8|-43|80|-7|-7|
-33|-64|-16|-28|30|-23|-2|44|-47|-5|-74|-18|-7|27|6|26|40|32|-45|60|14|52|34|46|119|-25|5|-50|-16|
-15|23|37|5|39|45|24|16|-11|22|-10|-24|-69|-64|57|25|18|-45|-78|-6|-59|-10|-13|59|43|-38|-8|-66|-71|
-77|-59|9|-47|-28|-82|-48|-29|-88|31|21|-24|15|34|62|-13|7|37|37|11|6|39|-37|-54|-43|-44|-1|-5|-20|
-56|-87|20|-14|-55|-32|-12|62|-39|7|-24|-34|2|13|84|22|32|-17|9|58|44|89|45|6|14|-86|-33|-17|61|61|
10|42|7|-28|-13|-35|-1|40|44|30|1|38|24|64|-24|19|24|18|-2|23|72|51|26|39|-27|54|45|11|9|-31|67|-33|
-32|-46|-76|2|-34|36|34|49|27|-38|-6|-31|-17|30|20|-6|-13|25|36|-64|0|57|59|58|25|51|13|13|17|56|92|
26|58|0|-36|-33|-80|34|-24|25|58|-34|-26|-22|54|-2|-4|19|-55|-3|8|54|1|-31|72|9|12|2|2|7|-45|14|40|
69|69|36|13|-62|-14|11|-50|-5|-29|-5|-17|-67|-9|17|81|-17|3|-4|-27|70|-14|15|19|-34|-11|-78|-27|35|
40|67|20|33|-57|-40|-40|-78|20|-29|-34|32|-56|-7|-66|-10|58|62|66|-36|-1|-98|-68|-4|-1|35|83|6|-47|
-37|-38|-22|-5|-12|0|-8|-10|15|-14|33|28|-28|10|0|-81|-68|-38|28|10|56|18|70|-27|-26|40|0|-26|31|31|
24|50|22|-22|-5|23|18|42|-26|-117|-90|-47|42|-37|25|64|-7|-1|-58|-11|-24|12|46|11|34|-12|52|18|45|
60|-7|9|-7|-48|-18|-18|11|18|4|1|10|-38|-56|-29|-12|29|81|-31|-51|-80|-35|-33|-14|67|33|-14|5|-30|
-5|-66|3|38|31|-15|-36|25|4|23|46|1|49|-11|-43|-32|-85|58|-3|0|12|-42|-38|-4|-6|8|-10|36|13|-4|-77|
-45|-42|-35|42|9|43|14|-36|2|11|30|-12|8|-28|-62|24|3|32|28|9|66|-32|-38|28|-16|-32|-50|-22|-25|-44|
-27|-11|57|27|56|81|55|64|-32|6|-34|24|18|-2|27|-14|-23|-28|-23|44|35|40|-31|-10|2|-34|7|-6|24|52|
-2|-56|-23|-1|-18|-13|60|-5|-1|-12|-75|-1|6|63|75|38|59|-33|14|-1|29|51|41|-6|-42|-16|-35|24|56|-12|
74|43|13|52|-37|-17|11|2|27|-17|91|21|9|8|29|44|1|52|28|21|40|-24|-25|45|10|-11|-45|-67|-95|-65|-84|
-40|-32|-90|0|-15|-72|-30|-37|3|-23|15|12|-23|0|-43|14|-59|20|1|-58|3|-8|54|2|-15|8|28|-19|-15|-75|
-10|-46|32|-5|-10|31|42|44|-39|28|-20|-63|10|13|-61|-45|-13|33|-34|89|8|8|-3|-7|20|11|55|45|-17|48|
-57|-15|-37|23|81|-27|-53|-5|34|3|35|94|18|6|-3|-34|2|-61|-14|30|52|23|-18|39|-54|20|37|11|80|-6|50|
1|32|68|14|93|-12|35|40|-58|11|-67|-61|-74|-51|-49|-45|-69|7|-67|-12|-38|44|8|10|-47|-40|31|22|66|
57|12|4|47|65|55|29|41|0|-15|-2|8|-41|-64|-14|-22|62|17|0|62|44|44|-9|14|87|-32|34|-51|-52|-2|12|18|
-64|4|-1|-54|12|-22|5|22|7|17|-30|-52|-36|41|14|66|27|24|31|-8|22|31|-10|39|16|29|8|-41|14|-9|27|27|
-20|25|12|-14|-8|-13|54|-5|9|-53|-40|-1|17|45|-9|70|30|-38|-9|8|11|35|52|66|-64|-33|-30|54|28|10|80|
-7|21|-4|-14|-3|-21|13|16|17|-12|-59|-41|-51|-38|12|-78|59|-25|-45|-18|-42|1|17|101|50|41|7|-56|4|
-30|0|40|-8|66|-2|-11|15|-11|29|16|25|-45|-37|8|-25|15|12|16|-47|-10|25|-5|-25|-21|-9|62|36|6|-11|
57|18|29|67|41|65|-73|-10|-21|-58|33|-1|6|68|7|-25|20|34|27|-19|40|-19|50|9|-3|6|16|22|-10|-29|9|
-26|7|29|72|45|-23|34|11|39|-20|-46|7|-24|49|-20|-35|9|-51|73|54|65|31|2|-26|-58|-21|14|47|32|3|-25|
-79|-100|-32|-59|-33|-16|40|-39|-42|-30|-48|7|13|27|39|-24|-18|-90|-46|-10|-39|-19|-44|11|17|-32|9|
6|60|33|32|21|-33|-11|-16|13|17|-89|1|-36|-18|-17|-12|7|-24|34|-10|-70|-35|-6|131|93|87|-5|-12|-13|
-89|-16|15|34|26|30|-11|-2|-16|-5|-53|28|9|25|9|-48|6|-49|53|-3|18|-38|-102|-37|-3|10|-8|-39|53|2|
-10|-26|-18|78|55|85|34|40|6|17|53|-20|31|38|35|-1|-67|-45|-54|-2|-2|-11|70|27|-3|16|-16|45|-65|-68|
-29|-25|-27|-22|23|42|5|60|-17|-63|-51|-50|10|-21|41|-11|27|-56|-32|1|-21|14|-62|2|15|-40|-26|-74|
-71|10|-14|18|-23|-39|-22|6|-4|-12|7|37|18|-15|-14|92|33|13|62|41|53|-31|-22|-49|13|49|-41|42|3|8|
-26|-3|56|-15|5|3|-15|14|-30|51|30|1|56|26|47|-47|-29|-18|-27|37|-76|6|-13|-30|53|12|115|96|63|64|
-18|9|-25|-60|-11|5|87|-1|5|-11|-24|44|-27|23|29|4|36|8|-7|35|50|16|-27|21|-55|-24|12|-13|52|31|17|
12|-15|29|-58|-41|-44|51|8|30|42|11|24|71|-3|54|48|56|-26|-27|-25|-23|2|20|54|47|-3|-9|-22|-11|-15|
-26|59|-37|11|-81|-47|21|14|17|-30|13|-7|12|11|-57|36|52|-26|-39|-31|56|-20|38|8|22|34|-17|41|30|
-18|4|-18|-30|30|-41|-48|-69|-17|27|-3|33|-28|-16|-41|-13|21|40|38|17|15|-39|-47|-12|-10|31|-28|2|9|
-47|-39|-60|2|38|25|67|-8|47|-37|-64|-11|-34|97|22|46|17|-23|-23|-43|-5|46|-14|-22|-43|8|-38|-41|-8|
-22|12|-20|18|-45|-22|-29|-17|75|16|-31|-20|-70|-25|-29|-12|-7|20|-10|-66|23|-39|-6|10|-40|1|-44|
-54|-13|-79|-12|-79|-14|-36|-46|3|-85|-14|3|8|-35|-55|17|-6|-48|-35|-47|46|-4|10|-18|-24|-15|-71|4|
11|10|14|-31|-1|-2|-20|22|23|59|-9|-26|1|-35|34|-26|50|9|10|-6|-103|18|-30|-25|-22|2|23|-66|-63|-28|
-3|7|-33|-17|-35|-22|-19|-34|61|35|2|-11|-12|-5|-25|54|4|28|27|-31|16|9|-2|-38|-86|31|-3|15|-19|-19|
40|7|15|-25|-32|4|-28|-37|-64|-64|-25|-35|23|-35|-18|-38|-77|-57|-6|-2|86|-27|-40|-96|-32|-27|-17|
96|-11|26|-16|17|-8|29|52|-1|-19|-23|-36|-38|-45|43|-23|-16|12|-37|20|-58|-36|-46|-15|34|-8|66|-16|
-13|-5|-21|58|7|52|36|-44|10|-63|-7|19|44|57|-9|-53|-93|-30|10|7|1|30|43|-24|-72|-54|-43|9|44|0|4|
-37|-19|15|68|70|41|60|-22|-9|37|32|66|9|53|-31|45|-14|-103|-21|5|63|58|-9|55|-22|15|30|63|75|-40|
39|-18|-34|-33|-5|46|-3|-21|-17|-43|-16|-33|62|26|-20|23|-24|-13|-21|-36|-53|-60|-13|-37|13|-4|-34|
14|22|56|25|25|35|-34|3|-20|47|16|-4|15|-40|-2|7|19|33|-19|71|26|-18|41|-49|-5|3|-33|6|-15|27|-18|
-38|-21|-42|-7|49|44|36|-3|10|-65|8|12|-10|24|-21|-31|-65|65|-1|1|11|-29|-15|-42|-11|28|-32|27|-15|
9|10|-44|4|12|63|89|81|61|-110|-28|-58|-3|5|11|53|-16|-21|-12|-29|29|-46|-35|-27|-69|-38|-38|31|-39|
-5|-24|-56|-14|-71|46|-9|-15|65|-1|31|-64|-59|-14|7|30|-3|5|13|-51|25|-78|-89|-49|-76|-12|-93|-45|
-42|-78|-12|-24|35|4|8|-14|-2|-5|-45|86|25|3|36|-45|15|-39|-1|37|27|27|-16|-26|-70|-51|29|-23|15|
-18|8|-47|-41|29|17|115|72|43|28|0|14|11|2|60|22|59|9|30|-38|3|55|18|56|55|-21|-40|-68|-2|-30|15|46|
-24|-21|-84|-51|-26|-17|33|-31|-6|-41|-59|51|8|5|-13|18|7|-50|-32|-60|-46|15|-3|38|-43|52|-2|-37|-2|
-40|32|39|54|-31|-99|-12|-16|-30|13|-4|32|-49|13|32|-31|20|-28|14|-20|-29|-9|-32|2|-13|41|-33|1|22|
10|-3|44|38|66|7|-9|-70|-1|22|25|23|-15|-13|-22|-56|5|-43|16|9|-18|-2|-53|28|-11|83|75|55|47|-30|33|
-25|-28|49|-1|33|19|-51|-32|-4|-10|-2|34|19|1|-24|-41|8|19|34|51|75|65|30|-4|-39|-48|15|8|-2|-14|
-39|20|28|-23|-4|15|15|-27|-5|9|2|85|9|84|15|-28|0|-79|-56|-13|-1|-3|33|33|-73|-11|-26|-5|42|-1|43|
-16|-29|8|10|42|-40|68|12|-27|40|-72|56|41|49|20|-44|8|-2|3|-5|-1|37|-39|36|-31|-31|25|-71|29|62|59|
42|12|35|-27|2|13|43|15|30|28|-1|17|21|-8|15|20|32|59|36|40|-13|31|8|-4|-2|-121|-27|-49|-41|-33|-41|
29|-15|47|65|-34|53|-12|70|70|50|37|-44|18|19|-20|-8|-18|44|-64|-60|-49|-25|29|-41|41|-59|4|34|-61|
-34|35|44|56|-10|-10|-1|34|19|45|61|-29|28|22|-5|39|-62|19|11|31|-18|-43|5|-16|12|-34|-35|22|-28|25|
8|31|28|-2|48|-20|14|-26|-22|15|21|22|1|-8|-36|-73|-6|10|45|119|61|37|-57|-39|13|-9|72|-34|59|65|-3|
26|-75|11|-4|34|-29|-96|-25|-48|-21|4|-33|5|-34|-26|-56|-20|29|7|83|55|46|-40|-91|-10|-27|-10|22|-2|
-25|-12|38|7|-69|-20|0|41|-30|-51|-47|-68|41|41|30|5|27|62|-32|26|14|-28|67|-3|24|45|31|27|27|21|11|
31|-24|-16|21|-61|25|16|-5|46|-13|-27|-14|-80|51|-24|13|-38|1|-31|-58|-1|-18|5|32|24|44|16|53|85|78|
30|73|47|-50|-46|-51|-23|-6|-15|49|-2|-14|-14|-95|-53|-9|84|54|25|23|-68|-6|-33|0|0|-50|29|-24|36|
-23|5|51|51|49|70|16|19|10|18|71|31|46|-12|70|-13|73|-12|-37|79|53|103|-31|17|1|-48|47|23|25|26|-62|
-42|-102|-17|69|24|44|-3|-9|-20|-39|28|26|72|21|22|-35|8|-2|-61|88|29|67|46|-26|-10|-57|43|72|-37|
-8|15|-39|-20|-41|16|17|18|9|-5|-13|-87|3|-68|0|5|-28|53|-2|-10|32|-20|19|-8|37|10|-39|52|-16|50|23|
5|-4|-24|-46|-28|-4|5|-3|83|30|53|5|-12|1|-2|18|5|-83|-49|-83|3|-39|17|53|-14|72|-59|36|-18|-12|11|
1|12|-45|-58|-49|-29|44|-8|29|36|-16|101|-66|-53|-42|-18|51|11|-42|-70|-54|-48|-60|-19|-7|17|-22|
-58|4|-26|59|-19|5|-1|-48|-7|-62|-77|-19|-9|59|57|25|10|-3|-9|-25|20|-26|-22|-42|9|41|-13|22|80|-3|
96|15|15|-11|-3|40|-12|70|35|1|39|-8|2|0|91|23|3|32|9|58|-25|-26|23|-31|2|-32|-26|5|-27|44|5|37|22|
25|28|-9|40|0|46|13|-50|30|-93|-87|-78|24|-2|-44|-22|-35|-43|13|14|36|8|10|36|-33|20|-14|50|40|52|
63|-16|9|-64|-56|-20|-20|-47|-27|-8|58|-13|26|-8|27|19|-23|23|-31|-5|0|26|78|47|44|1|-12|-59|-26|-9|
67|53|-9|-82|24|-35|-14|-2|4|7|-43|12|-70|-59|-66|-56|24|-38|-51|-44|-18|16|-49|-83|-16|-15|-1|-52|
24|-52|-17|8|-65|25|-21|22|-54|-42|16|6|19|1|7|28|-21|1|-23|-13|44|14|21|-18|63|-22|-29|40|-69|22|
-24|0|-41|-19|35|1|39|61|11|54|-74|6|-36|-22|11|82|82|39|-7|-3|22|41|-74|-67|-30|-80|-18|9|14|-18|
-41|-1|-46|-36|-64|-18|-10|-22|60|-5|-15|-5|2|-8|-21|32|4|-15|-55|-13|30|-7|42|43|-38|-31|-64|-28|
-18|-6|40|17|46|-5|5|29|-29|-32|57|32|9|-68|-30|-12|-20|-24|21|23|-61|-43|-80|-57|-45|19|118|22|48|
-4|-35|19|-6|63|15|21|42|-27|6|-34|0|46|39|82|2|-60|-27|-58|-67|-23|59|-9|-11|32|10|-18|-23|25|27|
68|3|3|-21|-64|6|25|-21|0|-43|-50|-85|-31|51|-11|24|0|-21|2|-58|-46|11|3|72|29|53|-67|-49|-29|-11|
40|-5|-15|-36|-55|14|-64|-20|-30|1|22|-24|-64|-119|-72|2|-18|20|-4|12|-3|-2|44|-25|29|-8|8|-1|-33|1|
-59|-6|37|11|42|-42|-8|13|22|102|39|107|5|36|29|4|24|-14|22|-8|-34|-17|-13|-20|-27|54|91|-11|-26|
-82|-127|-107|-62|19|9|-3|1|-33|22|-33|19|-27|66|59|-17|-34|-133|-61|-17|17|70|-35|3|-56|-25|21|-18|
59|29|47|47|-13|34|-31|122|57|23|28|-66|-47|-20|18|71|32|99|50|82|67|22|65|34|54|37|-15|11|30|37|
-16|49|101|7|48|-18|-47|-15|-42|52|-13|30|20|29|23|-19|14|43|-2|18|-43|-7|-68|-44|51|20|43|24|2|-18|
2|32|-68|53|18|26|1|-55|-11|0|-14|77|62|20|-73|-9|-51|7|83|32|114|65|77|1|-7|24|-15|62|43|44|49|-9|
12|-50|9|9|-30|36|-60|-24|-1|12|58|59|15|-24|-15|23|-20|37|-1|25|-3|-103|-60|-55|-16|-62|0|71|7|25|
-36|-49|79|1|75|12|65|8|-34|38|20|29|36|24|16|-49|4|-42|-19|39|1|40|-1|-35|-3|-65|-4|-22|26|69|-48|
0|-51|18|-21|17|120|24|10|-49|-36|-15|-8|25|25|73|32|23|20|-19|30|36|11|71|-4|21|-14|-68|15|2|22|-2|
28|8|6|-3|19|51|-15|11|64|-20|21|-63|29|8|36|61|55|20|-19|-6|-2|32|32|6|-26|-32|-72|-63|-44|28|25|
28|43|-52|-54|-51|-19|40|47|81|0|-32|-14|-10|13|-14|13|16|-29|-17|-33|25|-3|10|59|-16|-40|-38|-32|
20|10|36|44|67|33|-7|33|-76|19|-1|8|15|-17|33|-25|30|-7|19|25|-6|-10|-87|-108|-5|-14|20|14|38|-4|
-34|24|29|60|44|2|25|-62|2|-10|11|-9|-54|36|-12|-40|-93|-62|39|-34|-12|-23|-28|-22|-61|41|23|23|43|
-28|-3|-81|24|16|-3|38|59|51|32|-33|9|-9|-10|15|-30|-16|5|35|-27|55|48|-5|36|-18|52|-15|-80|-14|-16|
5|-47|-28|28|16|35|-3|105|19|-18|-3|77|42|19|45|34|-1|57|-8|-61|-36|7|16|-42|17|-22|-19|0|-14|11|28|
33|20|-18|35|-10|-12|-16|-20|13|-5|12|33|-23|10|-68|65|-29|8|5|71|124|1|45|25|43|136|80|61|4|-29|41|
-85|54|8|-38|-4|34|31|33|21|19|-17|22|-55|-4|-8|-26|76|44|68|22|10|-40|-45|40|13|41|-13|-47|21|-70|
-69|-7|34|13|-47|-20|-43|13|74|10|23|-36|16|10|-24|18|-37|18|-38|-3|4|24|28|-35|-46|22|-62|-65|-76|
56|-23|-40|-1|6|77|41|46|77|-30|44|27|78|18|70|31|-29|-31|-57|-11|23|-15|25|61|40|3|-19|57|14|56|-2|
27|34|-26|-38|-38|-4|-42|-74|-30|-59|-8|79|24|37|3|37|19|-60|-40|-33|39|2|-4|-1|-48|-31|-78|-42|-9|
9|23|15|60|17|-34|-33|-22|14|29|-24|-61|-107|-72|-17|18|-34|-25|-29|-31|-10|-57|-44|24|-32|45|37|
-27|-16|-30|35|47|76|90|24|6|-57|18|-53|-19|39|7|65|25|-12|4|-13|20|23|-16|0|14|-2|-17|26|-13|0|63|
-31|30|-25|-55|-2|-12|-37|-37|28|-26|-25|31|-56|1|-23|47|66|-83|-45|-73|48|22|20|65|5|5|-19|17|22|
-38|-11|37|17|26|38|62|14|10|-1|18|25|24|10|-23|-14|45|2|41|15|-22|17|-64|51|54|113|70|6|-64|-72|
-25|11|65|58|-42|13|-15|-28|4|26|1|-37|40|11|21|24|-33|24|23|88|18|-74|-2|-34|-12|35|3|56|0|82|-18|
-49|13|-25|-17|-14|57|7|-24|23|50|81|25|7|39|-3|-36|7|-9|39|16|0|-12|26|7|49|43|-11|43|-23|-38|-7|
-11|33|-6|20|37|-24|62|1|-13|37|-21|96|-7|-16|-85|-52|-5|30|69|15|8|20|-20|-13|-26|-23|2|3|-2|-67|
-30|-52|-35|42|12|47|14|31|86|15|57|-5|4|28|48|5|47|18|-10|34|61|-1|37|55|-35|31|-40|19|4|19|17|-43|
-27|12|-32|8|35|83|34|-44|-77|-3|55|-19|38|7|-12|-76|-107|3|-35|29|43|6|9|-19|8|-39|62|129|44|32|
-40|5|-55|-66|-12|64|40|63|21|49|-23|-30|-3|52|48|5|-11|-10|8|0|-16|32|28|2|-50|-43|-26|6|37|21|60|
14|-18|-8|-81|-28|-11|-31|25|-11|14|-29|-43|0|-3|47|17|1|-3|-46|33|-23|-16|1|22|70|-93|-22|-1|17|29|
45|87|8|-19|-8|-28|15|-41|23|1|7|45|3|24|-8|32|41|-11|79|-24|43|43|
