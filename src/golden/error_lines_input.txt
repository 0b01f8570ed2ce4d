-2|522|894|992|803|367|-168|-661|-954|-968|-689|-209|334|780|990|909|558|39|-492|-871|-999|-827|
-407|131|632|944|980|718|246|-298|-751|-987|-926|-583|-80|457|857|1005|845|437|-93|-603|-932|-983|
-743|-282|261|732|983|939|618|117|-422|-837|-1000|-865|-476|55|572|917|990|765|323|-225|-704|-969|
-951|-649|-151|392|815|1001|890|508|-18|-538|-904|-995|-790|-354|189|671|966|964|679|192|-355|-794|
-997|-899|-544|-22|506|885|999|816|389|-156|-646|-950|#N/A marks a lost sample|# N/A|#1|-970|-706|
-230|317|763|987|916|575|64|-471|-862|-999|-837|-427|111|611|935|978|734|267|-277|-738|-984|-931|
-602|-98|441|844|997|858|459|-73|-586|-923|-992|-754|-300|241|713|975|947|636|137|-408|-826|-996|
-877|-498|33|551|906|995|782|342|-204|-690|-968|-953|-666|-176|371|801|996|898|524|5|-523|-894|-998|
-803|-376|163|657|959|970|691|217|-333|-780|-992|-909|-557|-40|487|872|996|828|410|-128|-632|-945|
-979|-723|-252|293|750|987|927|589|82|-453|-851|-1000|-849|-447|90|600|930|984|748|287|-258|-729|
-979|-942|-624|-119|424|835|999|868|482|-49|-565|-916|-990|-772|-324|219|699|966|950|653|155|-383|
-814|-998|-886|-515|12|541|898|994|794|359|-184|-670|-959|-965|-681|-198|345|787|995|904|547|27|
-503|-877|-999|-819|-396|148|643|948|974|711|232|-313|-762|-987|-918|-579|-63|470|859|1002|840|429|
-103|-613|-938|-982|-734|-268|275|737|981|933|606|102|-436|-843|-1002|-862|-465|68|584|920|988|#N/A|
#DIV/0!|#VALUE!|#REF!|#NAME?|#NUM!|#NULL!|-142|403|822|996|880|497|-33|-555|-906|-995|-784|-342|199|
683|969|962|669|177|-366|-800|-992|-896|-532|-10|518|888|997|810|381|-162|-657|-954|-965|-695|-219|
332|776|998|912|563|46|-484|-873|-1002|-834|-415|124|625|947|980|725|252|-291|-751|-986|-927|-594|
-84|451|849|998|852|448|-88|-595|-930|-987|-747|-291|258|725|980|944|621|123|-418|-832|-1000|-868|
-483|51|564|914|991|776|327|-219|-698|-972|-951|-653|-160|381|808|996|890|515|-11|-529|-894|-995|
-797|-363|183|668|960|966|686|198|-344|-787|-995|-907|-549|-27|498|878|998|821|400|-144|-639|-950|
-973|-713|-239|307|761|986|922|581|68|-465|-859|-1001|-842|-434|99|611|933|981|737|274|-271|-735|
-983|-934|-611|-107|431|842|1001|863|468|-63|-574|-920|-992|-759|-312|231|705|974|951|644|143|-394|
-819|-999|-881|-501|27|548|900|997|786|348|-198|-681|-964|-963|-670|-181|359|792|994|897|535|12|
-511|-886|-998|-810|-388|157|651|953|971|699|222|-326|-772|-991|-915|-566|-51|481|869|1001|832|419|
-115|-622|-940|-977|-728|-256|290|748|987|931|600|87|-446|-851|-998|-853|-455|83|591|929|985|747|
293|-249|-721|-979|-942|-627|-124|414|830|998|873|487|-44|-561|-914|-990|-776|-330|213|694|969|957|
657|166|-378|-806|-997|-893|-518|4|529|893|992|801|364|-180|-666|-961|-966|-683|-204|342|784|993|
907|555|33|-495|-878|-1001|-822|-402|139|638|950|971|713|239|-306|-758|  #N/A |-923|-587|-73|462|
858|999|844|437|-102|-603|-935|-982|-739|-276|267|731|982|938|610|105|-429|-839|-1000|-863|-473|66|
577|922|990|761|315|-231|-706|-973|-949|-646|-149|393|815|997|884|509|-23|-542|-905|-995|-789|-349|
191|680|963|964|675|187|-358|-793|-997|-902|-541|-18|509|886|998|810|386|-154|-648|-952|-971|-702|
-222|318|770|986|920|572|50|-479|-870|-1003|-835|-423|119|619|937|979|729|262|-283|-748|-986|-931|
-603|-91|443|848|999|855|453|-74|-591|-927|-990|-754|-301|248|721|978|943|634|130|-409|-827|-1000|
-874|-492|37|561|909|991|780|333|-212|-692|-969|-955|-662|-169|375|801|994|894|526|-1|-527|-891|
-995|-801|-374|172|661|955|968|691|206|-338|-778|-991|-909|-555|-37|490|875|999|826|403|-136|-635|
-948|-974|-716|-242|296|755|991|922|584|76|-456|-855|-1002|-845|-440|96|604|934|986|745|283|-264|
-734|-979|-941|-613|-116|421|833|1000|866|476|-57|-574|-916|-991|-771|-316|228|702|971|953|649|150|
-387|-820|-998|-884|-509|19|537|901|996|790|354|-189|-680|-963|-961|-680|-190|354|789|994|904|543|
18|-506|-883|-998|-812|-389|152|649|952|974|704|224|-314|-766|-989|-918|-573|-58|472|867|1000|835|
426|-114|-617|-937|-975|-733|-264|282|743|986|932|604|96|-443|-843|-1002|-856|-457|73|586|924|991|
757|298|-241|-714|-980|-951|-629|-135|401|827|1002|872|496|-35|-555|-910|-992|-783|-338|205|688|968|
959|665|174|-366|-805|-996|-894|-524|-7|522|891|997|809|374|-168|-659|-954|-968|-689|-213|336|780|
994|914|558|42|-489|-875|-1001|-829|-408|125|628|944|979|719|250|-297|-755|-990|-926|-587|-79|453|
856|997|846|446|-91|-599|-930|-985|-745|-286|262|725|976|938|623|116|-425|-828|-1001|-868|-477|54|
569|913|991|769|321|-221|-702|-974|-953|-649|-154|383|812|998|888|513|-15|-538|-899|-993|-795|-358|
189|673|959|965|677|191|-348|-789|-992|-902|-546|-23|504|883|999|817|391|-147|-644|-949|-975|
