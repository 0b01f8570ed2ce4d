0|309|574|779|889|887|787|582|315|7|-300|-572|-772|-882|-888|-780|-588|-330|-17|288|560|773|882|883|
793|597|328|26|-283|-557|-764|-880|-887|-797|-607|-343|-32|270|552|756|875|892|799|609|350|49|-264|
-542|-749|-876|-895|-799|-622|-358|-52|254|532|751|872|893|806|628|365|69|-246|-527|-741|-872|-895|
-815|-632|-372|-71|239|524|740|874|893|816|629|386|83|-224|-511|-739|-864|-900|-824|-646|-389|-93|
219|499|733|863|899|825|650|401|98|-211|-493|-720|-863|-897|-827|-656|-406|-111|199|493|717|859|911|
833|666|418|115|-189|-480|-712|-854|-895|-835|-669|-417|-128|180|476|705|854|903|837|682|434|137|
-170|-466|-698|-850|-896|-845|-680|-445|-149|166|459|699|854|896|841|692|450|150|-154|-452|-692|
-847|-901|-842|-691|-457|-158|147|440|681|844|898|854|700|465|174|-139|-437|-677|-844|-900|-854|
-703|-473|-182|129|426|665|838|896|858|710|477|189|-115|-421|-667|-830|-899|-859|-718|-491|-197|108|
409|660|829|894|868|723|495|209|-104|-402|-650|-826|-899|-860|-726|-504|-214|95|394|644|815|899|868|
731|511|227|-86|-379|-642|-814|-894|-863|-738|-517|-238|73|369|631|812|895|871|746|521|246|-67|-367|
-624|-804|-898|-869|-745|-533|-255|51|356|626|797|896|875|758|542|259|-49|-349|-611|-804|-893|-879|
-758|-546|-270|35|345|604|792|891|879|761|550|284|-27|-328|-600|-790|-888|-882|-764|-563|-288|13|
328|590|784|888|877|769|571|289|-7|-312|-588|-788|-890|-890|-780|-569|-311|3|312|574|778|889|884|
786|591|314|6|-296|-571|-775|-884|-890|-785|-586|-326|-21|286|568|768|881|896|795|604|330|26|-283|
-555|-762|-879|-886|-790|-607|-340|-33|270|555|763|883|890|797|613|348|45|-265|-541|-753|-878|-893|
-794|-615|-359|-47|253|529|746|867|898|806|619|364|64|-251|-528|-743|-871|-898|-809|-631|-372|-74|
233|523|741|867|895|818|642|384|90|-229|-510|-732|-865|-901|-819|-641|-395|-90|221|510|733|864|905|
820|645|404|102|-215|-492|-720|-861|-899|-831|-662|-407|-110|200|488|719|856|898|836|661|415|121|
-199|-475|-716|-859|-902|-838|-671|-420|-129|188|477|701|854|899|835|676|434|137|-181|-465|-703|
-845|-900|-842|-680|-437|-150|166|457|693|848|899|843|684|453|154|-161|-450|-687|-844|-901|-855|
-688|-456|-171|148|446|683|838|898|850|706|464|174|-139|-434|-680|-841|-905|-855|-700|-472|-178|133|
425|669|843|902|860|719|483|192|-118|-417|-657|-834|-906|-860|-715|-490|-196|114|408|659|834|903|
868|721|497|206|-107|-397|-648|-822|-895|-858|-726|-503|-215|96|392|642|828|894|866|734|509|229|-77|
-381|-639|-816|-897|-864|-741|-521|-239|76|377|636|815|892|872|739|529|248|-71|-366|-624|-809|-893|
-875|-750|-534|-254|52|363|622|803|889|884|752|541|265|-43|-351|-619|-803|-892|-879|-755|-548|-269|
35|346|604|798|893|881|763|551|278|-29|-334|-595|-790|-891|-879|-769|-559|-285|16|324|591|786|885|
885|773|571|297|-9|-318|-585|-785|-888|-889|-774|-582|-309|3|308|575|782|884|885|783|582|312|8|-296|
-575|-772|-884|-891|-790|-584|-322|-15|291|568|768|880|886|791|598|324|28|-281|-554|-764|-876|-886|
-796|-604|-338|-31|273|552|756|881|893|803|611|350|44|-261|-549|-753|-879|-888|-806|-617|-357|-50|
255|531|750|877|897|807|619|361|64|-248|-528|-745|-873|-891|-808|-633|-371|-72|241|523|743|876|900|
819|640|380|81|-231|-509|-733|-872|-899|-820|-646|-391|-95|220|502|727|862|898|827|648|398|92|-215|
-495|-724|-861|-898|-825|-656|-402|-110|205|489|715|863|896|827|667|417|118|-193|-481|-707|-857|
-894|-835|-671|-423|-128|193|473|707|850|902|836|676|432|133|-175|-465|-699|-851|-900|-846|-677|
-439|-149|171|461|694|849|896|836|688|443|155|-158|-449|-692|-843|-898|-848|-689|-453|-164|145|444|
680|840|894|844|704|468|176|-132|-441|-675|-842|-905|-852|-700|-474|-186|127|425|673|842|900|853|
708|478|192|-126|-418|-666|-828|-905|-856|-710|-483|-194|113|409|656|829|895|864|724|492|214|-107|
-405|-646|-825|-897|-871|-722|-505|-218|97|393|642|825|894|867|730|507|226|-86|-387|-631|-817|-896|
-870|-732|-516|-233|73|379|629|810|895|874|742|520|246|-69|-370|-625|-811|-896|-874|-747|-532|-251|
54|364|621|802|898|872|749|542|261|-50|-352|-612|-801|-890|-879|-760|-552|-271|39|344|610|795|893|
882|758|559|275|-32|-339|-600|-796|-886|-888|-767|-559|-286|23|330|589|789|888|881|771|568|294|-9|
-316|-592|-786|-888|-879|-776|-576|-305|-5|314|576|776|889|883|778|586|318|6|-300|-573|-773|-885|
-889|-788|-589|-321|-20|294|568|768|882|889|791|593|332|28|-280|-556|-766|-881|-894|-786|-604|-338|
-29|274|550|762|883|888|801|611|348|43|-263|-542|-757|-881|-888|-804|-622|-355|-55|256|536|748|870|
900|805|619|364|64|-249|-530|-741|-877|-898|-808|-628|-371|-68|239|523|738|867|899|819|634|380|81|
-228|-512|-735|-869|-897|-817|-645|-388|-90|218|506|730|859|900|823|648|396|97|-211|-499|-721|-865|
-896|-836|-655|-404|-113|206|490|714|864|904|832|664|419|111|-195|-477|-712|-857|-899|-836|-670|
-422|-135|188|475|697|855|901|836|676|434|136|-181|-472|-705|-848|-905|-843|-681|-438|-150|170|458|
697|850|900|845|691|448|150|-156|-448|-688|-839|-897|-849|-685|-453|-161|151|439|677|845|902|854|
697|462|169|-137|-438|-680|-842|-901|-850|-706|-472|-176|130|420|668|839|899|853|709|481|185|-117|
-421|-663|-834|-903|-851|-715|-490|-196|111|406|657|827|902|857|722|488|210|-105|-402|-653|-822|
-897|-862|-724|-504|-216|92|395|649|821|893|867|733|510|225|-84|-390|-640|-821|-897|-870|-740|-514|
-230|71|380|637|815|894|876|743|520|238|-71|-368|-616|-814|-894|-872|-748|-529|-248|57|366|624|808|
898|874|756|537|262|-51|-354|-613|-807|-890|-877|-760|-545|-268|38|339|608|797|899|887|765|556|279|
-33|-335|-603|-796|-892|-878|-763|-568|-287|14|324|592|787|900|883|769|564|296|-15|-318|-591|-781|
-885|-883|-778|-573|-306|0|312|573|777|883|886|777|582|309|5|-301|-567|-777|-880|-891|-776|-587|
-320|-19|297|563|768|883|893|789|597|332|29|-286|-563|-761|-879|-890|-790|-602|-337|-35|274|550|760|
878|896|800|611|347|41|-264|-549|-753|-878|-897|-800|-618|-350|-57|261|538|753|870|890|802|622|363|
65|-249|-527|-749|-873|-894|-807|-638|-369|-75|239|522|747|871|897|813|632|377|80|-234|-509|-737|
-867|-897|-821|-643|-394|-88|221|505|730|866|902|823|646|400|92|-209|-498|-723|-859|-899|-828|-655|
-407|-104|198|490|719|860|898|834|665|415|118|-199|-479|-713|-855|-896|-833|-668|-425|-132|182|478|
707|853|898|838|674|435|132|-180|-473|-705|-850|-904|-839|-677|-441|-144|164|460|693|851|897|842|
688|444|150|-160|-448|-690|-842|-898|-846|-690|-456|-163|153|439|680|846|905|850|699|466|173|-135|
-434|-678|-835|-896|-850|-707|-465|-181|129|423|673|830|895|856|712|481|189|-124|-423|-663|-831|
-900|-860|-717|-489|-197|115|414|662|830|901|857|718|493|210|-104|-409|-657|-824|-898|-869|-727|
-502|-212|99|392|645|821|895|865|733|507|218|-87|-386|-643|-814|-897|-867|-739|-513|-229|74|370|639|
812|889|875|733|521|239|-73|-370|-620|-814|-892|-875|-751|-530|-256|62|359|617|804|893|874|752|543|
260|-53|-350|-611|-805|-893|-880|-763|-542|-267|43|351|599|792|892|885|760|556|275|-28|-331|-597|
-791|-891|-876|-770|-562|-289|21|332|593|789|890|885|771|565|302|-11|-315|-586|-787|-887|-884|-773|
-572|-306|3|308|577|779|885|886|787|580|306|4|-297|-577|-772|-880|-890|-789|-586|-325|-14|299|565|
765|883|885|796|596|326|25|-285|-563|-769|-881|-894|-794|-601|-336|-35|276|547|755|882|896|798|605|
340|42|-265|-543|-759|-877|-899|-803|-615|-354|-56|255|536|753|872|896|811|616|364|69|-249|-530|
-741|-871|-895|-817|-630|-371|-68|244|517|738|869|899|813|631|382|80|-230|-514|-734|-874|-895|-817|
-644|-391|-83|224|507|732|870|898|826|649|397|96|-211|-495|-723|-867|-899|-827|-660|-408|-110|205|
494|718|862|905|825|663|412|119|-202|-482|-720|-858|-899|-835|-665|-424|-126|189|476|708|855|901|
833|670|428|136|-176|-468|-705|-848|-897|-841|-677|-437|-140|166|461|697|851|898|840|688|451|148|
-159|-448|-692|-843|-897|-848|-684|-453|-163|155|447|681|844|898|849|694|461|173|-142|-437|-679|
-842|-901|-854|-704|-465|-181|132|419|674|837|902|853|709|475|193|-120|-427|-660|-828|-902|-861|
-715|-491|-198|118|410|658|831|899|862|722|496|208|-101|-402|-653|-823|-899|-864|-724|-499|-211|97|
390|649|823|899|868|730|507|228|-84|-388|-639|-818|-899|-867|-737|-514|-234|76|380|637|810|893|871|
741|525|243|-64|-368|-631|-812|-893|-869|-749|-531|-250|59|359|623|808|895|879|748|540|259|-50|-351|
-617|-806|-890|-875|-756|-546|-265|42|343|605|799|893|877|759|551|278|-33|-333|-600|-794|-886|-882|
-770|-559|-288|24|334|592|788|887|887|776|570|298|-10|-320|-588|-785|-884|-890|-779|-571|-306|0|309|
581|785|888|889|777|582|311|4|-302|-567|-780|-889|-889|-782|-592|-324|-15|294|560|773|884|887|785|
599|327|20|-283|-557|-768|-879|-893|-793|-600|-341|-30|280|550|764|879|891|803|606|344|50|-268|-545|
-755|-879|-895|-797|-620|-361|-49|256|535|752|873|891|807|620|359|61|-246|-528|-740|-875|-894|-810|
-632|-374|-73|241|521|742|866|892|812|637|385|86|-233|-514|-739|-875|-897|-818|-643|-390|-88|223|
509|736|861|899|820|644|397|92|-211|-498|-721|-864|-892|-829|-657|-396|-104|209|493|718|860|904|830|
660|407|116|-194|-478|-715|-863|-900|-830|-665|-417|-124|186|476|707|857|897|840|677|427|128|-173|
-465|-705|-854|-895|-838|-677|-431|-146|169|459|696|844|900|839|685|442|143|-158|-449|-689|-848|
-900|-845|-691|-457|-160|153|443|688|842|901|848|702|461|166|-145|-436|-683|-835|-898|-853|-703|
-470|-175|135|424|671|839|896|860|706|478|187|-118|-420|-666|-831|-901|-862|-714|-486|-196|113|407|
661|828|900|863|716|491|205|-105|-407|-655|-821|-898|-867|-728|-501|-215|95|393|651|824|899|867|730|
502|230|-86|-389|-635|-822|-899|-869|-738|-515|-232|77|378|637|812|893|875|735|524|246|-70|-374|
-627|-812|-897|-868|-745|-536|-253|57|369|620|804|897|876|746|543|262|-53|-353|-615|-803|-891|-878|
-750|-544|-268|44|345|611|801|891|877|765|553|270|-36|-335|-599|-797|-892|-878|-768|-561|-277|27|
332|598|788|892|883|773|569|293|-18|-319|-586|-784|-886|-880|-770|-575|-300|3|313|584|781|894|886|
784|580|309|4|-305|-576|-779|-884|-891|-783|-582|-318|-11|294|564|768|886|889|792|589|326|18|-286|
-562|-765|-879|-894|-790|-598|-338|-31|276|553|760|881|892|799|607|345|40|-267|-546|-754|-880|-889|
-798|-617|-356|-50|259|537|749|874|887|807|619|361|64|-249|-527|-745|-874|-898|-806|-629|-371|-67|
237|524|741|866|899|812|632|380|78|-237|-519|-734|-871|-897|-818|-644|-378|-92|226|508|728|868|899|
820|644|394|95|-215|-499|-728|-868|-898|-822|-658|-403|-112|206|492|723|856|901|831|660|407|118|
-195|-481|-717|-858|-896|-833|-660|-419|-127|188|472|707|862|900|834|670|431|133|-175|-475|-701|
-856|-898|-840|-678|-438|-137|167|457|701|852|900|844|683|447|152|-164|-454|-694|-846|-903|-845|
-693|-451|-158|151|441|685|846|900|847|692|459|168|-141|-432|-681|-840|-905|-851|-704|-462|-182|134|
424|675|838|894|853|715|476|187|-124|-423|-672|-833|-897|-856|-710|-482|-197|114|412|660|827|895|
863|715|485|205|-104|-406|-652|-827|-900|-861|-721|-497|-212|99|394|645|820|894|859|728|505|223|-90|
-390|-640|-818|-895|-872|-739|-508|-227|77|382|639|814|899|872|739|518|242|-63|-369|-630|-812|-893|
-867|-744|-532|-251|58|361|620|806|894|877|746|535|261|-54|-353|-615|-807|-892|-882|-760|-547|-268|
46|340|613|801|889|882|760|551|282|-32|-342|-603|-793|-887|-882|-767|-559|-286|22|329|593|785|890|
878|770|566|295|-14|-322|-587|-788|-889|-886|-773|-573|-299|7|312|582|776|884|887|777|576|313|5|
-305|-575|-774|-886|-892|-788|-585|-321|-14|294|566|772|879|891|792|595|325|21|-283|-562|-769|-881|
-893|-793|-604|-338|-29|279|555|764|880|895|795|605|344|45|-271|-549|-755|-878|-895|-796|-615|-349|
-45|256|541|755|878|888|810|621|361|63|-257|-527|-744|-873|-896|-814|-630|-361|-70|237|528|744|869|
896|816|635|381|77|-237|-516|-739|-868|-895|-817|-643|-386|-86|224|507|731|862|895|827|644|392|92|
-213|-500|-729|-864|-898|-824|-654|-406|-103|206|494|722|860|902|826|657|415|114|-199|-484|-720|
-863|-902|-836|-665|-418|-123|183|480|710|856|905|835|678|428|128|-185|-471|-704|-850|-907|-846|
-676|-432|-140|172|465|690|850|903|845|687|439|152|-162|-450|-692|-847|-900|-841|-683|-455|-158|152|
446|687|848|902|847|698|459|165|-145|-436|-683|-844|-898|-853|-698|-472|-180|134|432|674|840|898|
860|707|476|179|-130|-423|-672|-835|-899|-857|-712|-486|-195|118|418|659|838|896|858|719|489|208|
-109|-402|-654|-819|-901|-862|-724|-498|-216|96|393|654|825|900|869|730|502|220|-94|-388|-645|-817|
-894|-864|-738|-511|-232|79|382|633|814|896|876|742|518|241|-71|-373|-630|-811|-893|-872|-747|-530|
-249|61|359|621|804|892|876|745|540|259|-53|-359|-623|-807|-895|-871|-760|-543|-266|43|346|606|799|
886|882|759|551|276|-35|-342|-602|-803|-890|-879|-765|-556|-282|23|330|599|793|891|882|769|569|294|
-13|-322|-589|-785|-886|-884|-770|-570|-302|2|318|583|779|890|884|777|581|309|9|-304|-578|-782|-886|
-891|-786|-587|-318|-10|299|564|771|882|888|790|587|327|25|-289|-560|-769|-882|-896|-794|-600|-339|
-30|280|547|763|877|891|799|608|345|41|-270|-546|-756|-883|-893|-799|-620|-349|-47|256|538|755|876|
895|803|619|364|61|-256|-530|-743|-869|-898|-811|-630|-365|-62|242|529|737|869|894|817|633|382|74|
-237|-513|-730|-870|-894|-814|-639|-380|-83|228|514|729|863|902|816|646|398|95|-216|-496|-730|-867|
-891|-829|-655|-396|-108|211|495|723|861|903|833|664|416|113|-198|-484|-719|-861|-896|-831|-667|
-416|-127|184|480|711|853|904|840|673|435|124|-182|-472|-709|-851|-902|-845|-674|-426|-139|170|467|
697|851|901|842|684|443|147|-165|-456|-693|-843|-899|-843|-687|-449|-163|160|450|684|845|905|847|
698|456|167|-144|-439|-684|-837|-904|-850|-704|-464|-169|138|435|668|840|895|855|711|469|186|-129|
-425|-671|-831|-901|-859|-711|-483|-193|117|414|661|831|898|860|719|490|201|-109|-407|-656|-828|
-897|-865|-724|-494|-213|100|396|652|827|901|869|728|509|221|-87|-391|-642|-823|-896|-860|-728|-511|
-225|79|378|637|816|898|875|737|521|240|-73|-374|-628|-812|-895|-876|-746|-531|-243|63|362|622|811|
901|880|750|532|257|-53|-353|-620|-807|-895|-876|-760|-545|-267|42|346|616|799|895|880|764|548|272|
-34|-337|-602|-794|-895|-878|-770|-556|-281|19|333|595|790|897|880|765|561|292|-15|-326|-589|-786|
-884|-891|-777|-569|-299|6|315|582|779|885|883|779|582|314|6|-304|-579|-774|-886|-890|-780|-581|
-318|-15|301|572|774|883|891|789|593|331|20|-287|-562|-768|-880|-885|-793|-599|-329|-29|277|547|765|
883|892|799|603|341|42|-269|-547|-759|-883|-895|-800|-614|-351|-44|261|540|753|877|886|801|619|359|
57|-259|-531|-749|-874|-893|-804|-622|-372|-67|243|521|747|869|895|808|633|379|82|-235|-521|-734|
-872|-894|-812|-641|-384|-84|223|518|729|865|901|824|644|394|92|-220|-502|-728|-867|-898|-822|-656|
-399|-109|209|500|721|860|902|829|659|413|106|-202|-491|-718|-862|-895|-837|-659|-416|-125|192|478|
705|854|900|838|672|423|131|-184|-468|-705|-855|-899|-837|-681|-433|-140|172|463|693|858|894|847|
692|440|148|-164|-453|-694|-848|-899|-846|-684|-455|-159|155|446|687|845|898|846|701|456|167|-140|
-446|-685|-837|-898|-850|-695|-465|-172|135|430|674|837|896|851|711|474|190|-124|-420|-671|-835|
-901|-856|-714|-483|-193|119|411|665|828|903|856|717|486|201|-108|-410|-655|-824|-900|-863|-719|
-495|-213|100|402|646|825|899|867|723|506|223|-91|-391|-640|-821|-899|-864|-736|-509|-227|77|382|
646|815|900|874|736|515|242|-72|-375|-629|-810|-894|-872|-749|-524|-247|61|370|628|807|896|876|749|
535|255|-51|-359|-615|-807|-892|-876|-757|-542|-259|43|344|608|795|890|878|760|548|272|-35|-337|
-602|-792|-888|-883|-763|-554|-278|26|331|604|787|898|881|770|562|293|-18|-321|-589|-785|-890|-879|
-777|-574|-302|8|312|581|782|887|885|774|577|310|1|-310|-571|-780|-887|-889|-783|-581|-318|-13|302|
569|773|882|888|786|594|327|20|-290|-565|-762|-884|-893|-788|-601|-329|-24|279|551|764|883|895|796|
608|347|41|-273|-549|-755|-879|-895|-798|-615|-354|-46|262|531|751|879|901|804|622|365|57|-255|-532|
-744|-870|-895|-807|-624|-365|-61|239|527|743|873|897|811|628|376|78|-234|-521|-737|-873|-895|-817|
-648|-384|-83|223|510|737|863|899|819|644|393|92|-219|-501|-726|-867|-904|-826|-649|-397|-102|208|
494|722|861|902|826|657|413|108|-197|-484|-716|-861|-901|-832|-669|-421|-120|191|479|711|851|899|
831|669|423|129|-179|-470|-705|-850|-898|-843|-675|-430|-137|175|463|691|849|901|844|687|442|152|
-166|-459|-690|-841|-900|-845|-684|-450|-157|161|444|677|846|903|849|699|462|167|-141|-441|-686|
-834|-901|-857|-695|-466|-177|138|434|676|837|899|852|716|470|186|-128|-428|-670|-833|-898|-855|
-708|-484|-192|124|418|668|828|895|859|718|489|199|-111|-412|-652|-826|-904|-859|-721|-495|-213|96|
397|648|818|898|865|724|506|221|-89|-389|-643|-820|-898|-866|-734|-516|-228|79|379|638|816|893|871|
740|514|238|-72|-367|-632|-812|-896|-872|-744|-527|-244|63|366|621|805|899|875|745|532|261|-58|-358|
-621|-807|-893|-877|-752|-537|-263|47|345|610|795|892|880|759|551|272|-35|-334|-602|-799|-891|-879|
-761|-556|-286|30|338|598|788|893|877|768|569|288|-22|-322|-588|-789|-890|-884|-770|-571|-297|7|312|
581|777|883|889|779|578|304|4|-310|-582|-780|-883|-886|-783|-581|-313|-7|300|567|776|885|895|786|
594|328|16|-288|-562|-771|-884|-896|-791|-600|-332|-29|281|551|765|874|891|796|603|340|34|-274|-552|
-758|-880|-895|-800|-617|-349|-41|265|538|757|881|893|805|619|361|52|-252|-534|-747|-875|-900|-810|
-628|-371|-69|244|532|742|868|895|821|630|376|72|-234|-520|-739|-872|-899|-819|-641|-380|-77|224|
513|734|863|896|822|642|390|94|-223|-500|-731|-861|-898|-828|-654|-398|-103|205|496|722|862|904|823|
656|412|109|-193|-493|-717|-860|-892|-834|-662|-417|-119|189|478|708|852|900|830|667|429|124|-183|
-469|-707|-853|-901|-838|-672|-431|-135|179|462|698|851|899|844|677|444|139|-165|-455|-695|-845|
-894|-851|-690|-447|-158|160|448|686|842|900|848|690|454|166|-150|-441|-682|-840|-900|-851|-700|
-459|-168|141|434|676|836|907|854|705|471|186|-123|-419|-670|-832|-905|-856|-710|-479|-194|121|415|
667|825|896|859|715|489|208|-111|-407|-654|-828|-905|-861|-723|-496|-207|102|398|649|828|895|867|
727|498|216|-91|-391|-637|-822|-900|-857|-733|-512|-232|87|386|636|817|895|872|731|521|238|-75|-375|
-633|-816|-894|-875|-749|-526|-242|67|371|630|808|895|874|746|538|253|-58|-355|-618|-803|-894|-874|
-754|-539|-261|41|350|614|793|896|876|760|551|274|-32|-342|-603|-796|-889|-882|-766|-552|-279|26|
337|594|789|892|878|763|565|291|-17|-321|-588|-788|-892|-882|-768|-568|-299|7|317|584|785|893|890|
777|574|304|0|-311|-578|-775|-886|-888|-781|-581|-318|-8|297|566|769|883|888|794|595|322|17|-289|
-562|-770|-883|-890|-795|-599|-331|-25|280|559|758|885|890|795|607|344|37|-271|-554|-762|-885|-890|
-802|-618|-352|-45|261|543|749|879|898|807|609|360|56|-257|-531|-750|-875|-892|-807|-628|-367|-63|
249|527|746|864|892|817|631|374|74|-241|-511|-732|-866|-893|-813|-636|-380|-84|226|516|731|868|900|
823|642|397|87|-216|-501|-728|-865|-894|-822|-653|-401|-99|210|497|720|862|899|821|659|410|109|-203|
-489|-720|-861|-894|-834|-657|-410|-116|193|485|711|857|904|837|664|428|125|-184|-474|-702|-854|
-900|-838|-673|-424|-142|175|461|700|856|897|845|676|439|145|-169|-457|-695|-844|-902|-849|-687|
-445|-153|153|451|684|845|901|846|697|459|171|-142|-441|-686|-838|-903|-853|-701|-469|-175|138|428|
674|840|896|854|704|470|182|-132|-430|-670|-833|-899|-853|-715|-479|-194|120|413|664|832|899|858|
717|488|198|-109|-408|-660|-831|-895|-864|-719|-497|-205|106|395|654|822|894|863|728|508|219|-95|
-386|-654|-821|-897|-871|-728|-509|-225|85|386|643|821|899|867|729|518|236|-79|-374|-628|-812|-899|
-870|-741|-522|-246|62|366|626|802|899|876|751|532|252|-55|-358|-616|-804|-897|-872|-753|-537|-260|
46|356|616|801|893|879|760|547|276|-39|-343|-606|-792|-892|-877|-764|-554|-281|28|340|597|789|889|
890|769|562|289|-23|-325|-601|-782|-889|-888|-770|-567|-300|9|324|585|787|889|881|771|577|302|0|
-302|-576|-779|-882|-886|-783|-581|-316|-10|301|565|770|889|890|786|593|326|21|-293|-565|-766|-881|
-890|-789|-597|-333|-28|278|555|766|883|890|796|603|335|38|-271|-548|-754|-882|-892|-802|-610|-351|
-45|263|538|756|880|894|805|622|363|56|-256|-534|-747|-873|-890|-801|-624|-364|-60|245|527|744|876|
899|816|629|373|73|-240|-515|-741|-870|-893|-825|-639|-384|-78|231|512|729|868|900|820|639|390|92|
-219|-502|-730|-863|-893|-827|-653|-402|-103|207|500|724|862|903|826|653|405|108|-208|-488|-721|
-857|-897|-835|-662|-419|-118|191|482|715|858|898|838|674|429|129|-181|-467|-709|-853|-902|-838|
-672|-429|-138|175|462|700|853|905|838|680|439|145|-164|-460|-693|-846|-901|-842|-688|-446|-162|162|
451|687|845|896|850|692|451|165|-151|-437|-680|-843|-900|-846|-702|-463|-170|137|427|676|834|899|
856|706|468|183|-126|-425|-672|-833|-900|-854|-706|-485|-191|119|415|665|835|897|856|716|489|201|
-116|-415|-661|-830|-902|-857|-718|-496|-205|104|404|653|825|897|866|724|502|220|-99|-388|-644|-817|
-893|-870|-735|-503|-226|88|387|644|814|899|867|740|520|234|-71|-376|-629|-812|-892|-866|-746|-523|
-245|65|369|623|806|895|875|745|530|249|-58|-357|-618|-811|-892|-877|-760|-534|-263|48|353|612|795|
892|884|754|550|269|-36|-348|-608|-793|-890|-878|-767|-556|-280|27|333|605|791|894|884|772|559|283|
-22|-330|-594|-784|-886|-884|-773|-571|-303|8|320|581|779|889|885|776|577|306|-5|-312|-581|-776|
-889|-885|-781|-577|-316|-4|301|569|769|889|880|781|589|325|23|-295|-565|-767|-882|-891|-787|-595|
-337|-26|284|561|768|877|890|794|601|336|34|-269|-544|-756|-881|-894|-801|-608|-349|-42|265|540|757|
873|899|800|621|356|51|-252|-535|-747|-873|-895|-803|-630|-363|-67|245|531|741|872|899|815|629|373|
70|-239|-520|-740|-871|-899|-812|-638|-379|-77|234|511|734|870|897|820|639|396|87|-226|-500|-728|
-866|-898|-820|-657|-400|-100|210|503|720|864|901|825|652|408|105|-204|-489|-716|-857|-901|-827|
-666|-419|-118|201|482|716|858|898|834|667|422|125|-189|-474|-711|-855|-902|-835|-669|-427|-138|171|
468|703|847|904|839|678|434|145|-165|-457|-696|-845|-901|-848|-685|-447|-151|154|448|685|845|901|
847|695|455|162|-147|-440|-684|-843|-895|-849|-703|-463|-177|143|430|678|844|898|859|704|470|182|
-126|-424|-670|-837|-899|-851|-707|-482|-193|128|415|665|832|896|862|713|488|200|-106|-410|-659|
-829|-899|-861|-729|-498|-209|104|398|659|824|895|868|728|498|222|-94|-393|-644|-819|-899|-870|-727|
-508|-227|86|383|645|818|892|872|735|518|228|-73|-372|-630|-816|-894|-877|-741|-525|-245|67|369|630|
805|891|869|747|531|253|-60|-359|-619|-802|-891|-871|-754|-538|-263|49|349|611|799|899|879|759|546|
269|-43|-336|-602|-801|-894|-882|-760|-554|-275|27|338|600|790|894|886|769|562|286|-22|-325|-593|
-787|-891|-883|-771|-571|-300|8|318|588|782|890|883|781|580|308|-2|-306|-576|-782|-881|-887|-785|
-587|-315|-9|301|569|775|881|889|789|588|323|14|-292|-564|-771|-883|-896|-791|-590|-333|-21|289|554|
767|880|890|798|599|341|34|-276|-553|-757|-882|-893|-803|-605|-351|-43|266|539|761|873|895|807|620|
357|60|-258|-538|-743|-874|-892|-807|-625|-365|-62|247|531|742|871|897|813|631|369|75|-240|-523|
-742|-875|-895|-823|-637|-387|-75|228|515|735|867|899|822|641|388|93|-222|-504|-732|-867|-900|-826|
-649|-396|-96|207|494|725|861|900|819|650|407|105|-195|-486|-719|-859|-902|-833|-661|-418|-113|191|
484|706|853|896|834|668|424|125|-188|-473|-704|-852|-903|-841|-674|-434|-129|176|462|697|851|901|
841|682|436|144|-159|-462|-696|-845|-906|-843|-684|-447|-158|160|451|686|849|903|848|695|457|161|
-154|-445|-684|-843|-898|-849|-693|-462|-175|143|436|677|838|900|857|708|466|177|-127|-433|-667|
-833|-899|-857|-706|-474|-191|126|416|668|831|900|858|713|487|200|-108|-412|-659|-826|-904|-861|
-718|-497|-210|102|404|656|824|898|863|729|494|214|-89|-391|-647|-821|-897|-863|-732|-506|-225|81|
387|643|812|893|872|744|520|238|-76|-371|-630|-819|-897|-868|-747|-529|-240|64|358|632|810|894|877|
745|533|252|-65|-358|-624|-803|-899|-874|-758|-535|-254|49|358|613|797|896|880|754|547|271|-46|-338|
-609|-800|-889|-879|-761|-550|-275|32|334|604|793|889|884|764|560|284|-26|-322|-593|-788|-887|-886|
-772|-567|-291|11|320|583|785|889|881|775|570|308|-4|-310|-574|-784|-888|-885|-781|-580|-317|-11|
300|573|773|879|882|787|590|321|14|-293|-566|-768|-886|-891|-790|-595|-334|-24|282|556|765|882|890|
801|605|338|37|-270|-549|-759|-879|-897|-798|-609|-343|-42|268|542|760|882|894|803|612|351|55|-257|
-537|-750|-877|-891|-806|-626|-363|-60|248|537|746|872|892|814|632|372|67|-244|-520|-738|-874|-894|
-815|-637|-377|-81|231|519|739|865|898|817|640|395|96|-220|-509|-728|-860|-898|-817|-651|-397|-100|
212|498|723|856|900|825|654|411|99|-204|-490|-724|-862|-899|-831|-655|-417|-120|202|483|713|854|899|
834|666|429|124|-186|-472|-707|-854|-899|-838|-674|-431|-139|180|469|704|849|900|840|676|442|139|
-171|-460|-696|-848|-900|-848|-685|-453|-152|165|454|688|850|898|845|695|449|163|-151|-441|-693|
-838|-895|-849|-697|-466|-174|144|432|676|841|897|847|703|468|180|-129|-430|-673|-829|-899|-849|
-709|-480|-184|119|417|662|839|894|852|721|486|199|-113|-409|-656|-829|-906|-861|-722|-497|-204|108|
400|661|825|896|865|731|501|218|-95|-399|-643|-820|-897|-861|-733|-509|-219|90|384|644|814|900|875|
738|515|231|-74|-377|-631|-814|-897|-867|-739|-520|-242|66|373|625|809|895|873|744|527|254|-56|-359|
-619|-805|-894|-873|-750|-538|-258|46|356|614|804|889|876|754|544|270|-39|-350|-608|-802|-888|-880|
-762|-553|-280|25|347|601|791|895|879|770|557|278|-31|-324|-594|-790|-889|-883|-773|-570|-297|14|
324|591|781|891|878|773|579|303|-4|-309|-585|-779|-886|-888|-784|-579|-317|-2|304|573|777|887|886|
784|587|315|12|-287|-567|-771|-888|-889|-792|-589|-328|-23|286|555|768|878|889|793|605|341|40|-275|
-554|-760|-886|-893|-799|-607|-354|-43|266|545|755|873|891|806|613|350|59|-259|-540|-751|-877|-892|
-803|-622|-366|-62|249|532|748|874|892|811|627|369|70|-239|-523|-746|-880|-897|-813|-636|-378|-82|
230|514|733|872|902|817|629|391|86|-225|-507|-732|-864|-898|-825|-652|-391|-101|204|499|723|868|893|
826|660|410|100|-205|-491|-715|-858|-898|-831|-663|-416|-113|199|488|715|855|903|831|667|420|126|
-188|-470|-706|-850|-898|-839|-678|-432|-136|181|469|699|853|901|841|680|440|144|-168|-460|-698|
-850|-897|-846|-681|-445|-157|168|447|690|848|896|850|698|450|160|-150|-441|-688|-839|-902|-850|
-692|-463|-168|149|429|676|847|897|850|702|468|183|-132|-431|-670|-837|-903|-852|-709|-477|-189|118|
411|669|830|893|861|715|486|192|-120|-410|-660|-825|-897|-864|-725|-498|-205|104|402|656|825|896|
863|727|497|223|-92|-393|-644|-824|-899|-865|-731|-510|-223|87|386|638|812|893|870|737|512|231|-79|
-380|-630|-818|-891|-866|-741|-525|-238|69|370|632|811|896|876|744|535|248|-58|-367|-621|-807|-892|
-874|-756|-539|-263|50|351|616|798|893|873|755|543|265|-44|-343|-610|-802|-888|-878|-756|-549|-276|
33|343|603|794|894|878|765|558|284|-26|-327|-594|-789|-889|-882|-770|-567|-296|14|317|583|790|891|
884|777|577|299|0|-314|-577|-776|-881|-890|-783|-580|-312|-1|298|571|774|880|886|788|586|324|13|
-287|-566|-772|-880|-888|-792|-594|-323|-23|286|561|765|882|887|799|602|334|33|-274|-553|-757|-876|
-897|-798|-608|-343|-42|268|547|757|874|895|803|618|355|51|-263|-537|-748|-873|-895|-806|-622|-362|
-62|254|529|749|870|890|814|623|368|69|-244|-525|-736|-872|-899|-819|-642|-372|-75|234|517|738|872|
899|819|641|390|91|-228|-505|-729|-865|-898|-819|-652|-392|-99|215|500|726|861|897|829|657|402|101|
-210|-491|-722|-860|-902|-831|-666|-409|-112|192|487|717|859|904|832|668|424|123|-186|-475|-713|
-858|-899|-838|-672|-424|-134|166|466|700|857|903|838|678|433|141|-169|-464|-702|-851|-900|-840|
-693|-448|-149|159|454|690|851|897|841|688|452|160|-154|-444|-689|-845|-901|-851|-695|-465|-165|146|
436|678|840|900|855|705|467|178|-126|-428|-669|-830|-903|-854|-702|-477|-189|120|423|673|829|898|
858|717|485|195|-111|-414|-659|-837|-897|-855|-722|-495|-205|109|399|654|830|896|861|727|495|209|
-98|-395|-645|-822|-898|-869|-729|-511|-222|88|386|645|825|899|871|732|517|237|-84|-382|-634|-816|
-899|-873|-743|-521|-239|71|370|628|814|893|874|744|527|248|-65|-357|-615|-807|-896|-875|-746|-529|
-257|50|359|621|799|896|877|755|546|272|-44|-339|-613|-798|-889|-880|-760|-551|-272|35|339|600|793|
890|880|765|559|288|-27|-334|-598|-792|-886|-886|-777|-567|-292|13|322|587|785|885|883|770|574|300|
-5|-315|-578|-776|-885|-888|-780|-583|-315|-9|306|570|772|889|886|785|591|317|12|-292|-567|-772|
-883|-895|-789|-599|-332|-21|283|559|765|886|888|793|600|334|33|-276|-555|-768|-881|-898|-803|-608|
-347|-35|267|543|752|879|890|807|614|357|51|-256|-534|-748|-876|-898|-799|-626|-362|-56|246|525|741|
870|895|808|626|370|73|-241|-521|-744|-871|-896|-819|-647|-379|-79|233|517|737|860|900|816|636|390|
87|-225|-509|-741|-865|-900|-823|-649|-395|-94|216|501|720|862|896|829|650|408|109|-210|-492|-721|
-863|-897|-828|-663|-409|-117|199|485|713|859|906|838|662|420|122|-184|-469|-713|-853|-894|-834|
-668|-425|-134|178|468|701|859|903|838|681|435|145|-170|-462|-703|-848|-899|-849|-683|-446|-149|161|
451|685|850|906|842|697|455|159|-151|-446|-683|-837|-901|-855|-696|-458|-168|141|439|682|847|900|
848|706|466|181|-133|-434|-676|-838|-899|-856|-707|-475|-186|127|423|666|837|898|855|714|479|196|
-111|-411|-658|-827|-900|-862|-718|-495|-204|106|398|654|827|896|862|724|498|217|-94|-393|-641|-821|
-898|-866|-733|-505|-224|87|392|642|815|897|866|736|508|229|-84|-379|-635|-819|-894|-869|-740|-520|
-242|71|375|626|806|898|872|743|530|249|-66|-365|-619|-805|-893|-876|-755|-537|-262|49|357|619|800|
897|876|753|542|267|-45|-341|-608|-796|-887|-875|-762|-551|-275|33|339|600|799|898|883|768|562|277|
-27|-325|-592|-791|-886|-886|-771|-565|-293|13|321|587|786|888|890|776|574|303|-5|-305|-578|-781|
-886|-887|-777|-579|-314|-2|301|579|777|894|883|790|584|316|5|-300|-565|-768|-883|-896|-784|-596|
-328|-21|285|558|767|884|895|796|600|335|34|-275|-553|-760|-879|-892|-796|-608|-348|-36|268|544|761|
875|891|807|611|356|50|-258|-541|-747|-869|-897|-802|-625|-360|-59|248|530|746|875|897|814|626|372|
67|-247|-532|-740|-871|-896|-810|-635|-379|-79|232|515|740|861|895|816|641|392|87|-220|-507|-729|
-867|-892|-821|-646|-393|-96|215|501|729|865|900|824|651|410|110|-207|-490|-719|-862|-898|-828|-664|
-409|-116|202|484|711|857|903|834|668|422|119|-187|-476|-707|-852|-899|-838|-667|-430|-129|181|475|
706|854|902|841|682|433|137|-170|-463|-704|-846|-903|-844|-685|-443|-150|162|452|693|848|898|843|
692|447|159|-157|-446|-689|-846|-903|-850|-699|-463|-167|145|438|677|842|898|851|705|469|174|-135|
-427|-673|-834|-898|-854|-705|-476|-191|125|418|668|838|899|856|718|480|197|-109|-416|-660|-830|
-897|-859|-719|-499|-203|103|402|657|824|897|864|732|494|210|-97|-395|-649|-816|-896|-859|-731|-508|
-219|87|389|640|815|895|869|735|515|234|-81|-387|-638|-812|-893|-867|-741|-525|-239|68|372|631|815|
891|877|744|524|253|-63|-365|-620|-804|-895|-876|-753|-536|-262|44|360|613|798|894|880|754|544|258|
-43|-348|-613|-802|-895|-877|-758|-549|-271|31|340|603|785|890|878|767|558|286|-22|-326|-594|-786|
-887|-882|-773|-563|-292|11|319|590|786|891|888|775|575|304|-7|-307|-584|-780|-886|-883|-779|-582|
-308|-1|304|575|778|885|888|790|590|320|12|-294|-564|-772|-878|-892|-784|-591|-330|-17|291|559|765|
878|892|793|600|336|30|-283|-557|-759|-878|-891|-796|-604|-343|-40|266|545|755|881|894|799|614|353|
52|-257|-542|-750|-881|-896|-810|-619|-360|-58|256|537|747|876|898|812|622|366|68|-243|-526|-742|
-875|-895|-815|-637|-373|-79|233|515|740|866|898|819|637|384|86|-227|-509|-733|-866|-896|-825|-643|
-392|-94|218|503|727|862|898|823|646|403|99|-211|-492|-722|-858|-899|-826|-659|-404|-115|204|493|
715|860|899|830|661|415|122|-188|-481|-712|-855|-899|-839|-675|-427|-134|180|468|701|852|902|836|
675|433|148|-171|-464|-701|-851|-899|-846|-685|-443|-152|162|459|693|846|905|846|691|451|157|-154|
-449|-684|-841|-898|-850|-688|-464|-169|146|432|681|835|906|851|703|465|178|-134|-431|-675|-842|
-900|-856|-704|-478|-190|125|423|666|833|897|859|708|483|194|-112|-412|-661|-833|-903|-861|-714|
-496|-202|104|406|652|825|895|867|733|495|212|-97|-400|-656|-818|-895|-864|-725|-508|-221|85|388|
640|815|897|870|733|517|232|-80|-376|-641|-816|-895|-863|-745|-521|-236|72|372|634|815|900|869|740|
528|250|-62|-366|-624|-802|-891|-869|-748|-537|-250|52|357|616|802|890|878|749|540|264|-46|-342|
-608|-806|-891|-879|-761|-547|-273|37|341|602|796|893|884|765|550|280|-27|-329|-596|-791|-886|-882|
-770|-559|-288|17|320|589|788|889|881|780|576|298|-11|-313|-582|-787|-890|-891|-776|-574|-314|-3|
308|579|777|882|888|787|590|316|8|-295|-564|-774|-878|-892|-787|-584|-328|-14|284|560|772|882|889|
794|600|336|32|-275|-556|-760|-879|-896|-798|-606|-339|-42|269|549|758|873|888|803|613|343|46|-264|
-544|-756|-876|-893|-806|-625|-363|-49|250|537|752|867|900|811|625|366|76|-246|-522|-733|-873|-897|
-813|-637|-379|-74|232|515|739|867|895|820|635|386|81|-223|-512|-729|-867|-898|-825|-647|-396|-89|
214|504|726|865|902|828|650|405|100|-210|-490|-719|-867|-898|-825|-655|-409|-114|199|485|714|860|
898|836|663|420|122|-188|-479|-709|-853|-898|-833|-667|-428|-127|179|472|707|858|902|837|677|436|
137|-175|-464|-699|-846|-909|-843|-681|-442|-150|160|454|692|849|903|842|691|447|156|-157|-452|-690|
-844|-898|-855|-698|-461|-163|140|441|678|842|896|854|700|466|175|-134|-433|-674|-838|-903|-857|
-705|-470|-181|127|420|670|833|891|860|714|483|197|-125|-412|-659|-832|-903|-860|-714|-488|-203|116|
411|665|827|899|861|728|498|214|-100|-402|-647|-827|-900|-865|-729|-509|-221|93|386|645|821|896|863|
732|512|230|-78|-388|-638|-813|-901|-865|-744|-523|-236|75|374|628|812|895|875|743|528|251|-57|-364|
-621|-808|-896|-876|-748|-533|-258|52|360|616|803|890|880|755|547|263|-45|-347|-613|-801|-890|-878|
-763|-553|-271|35|342|604|791|897|883|765|557|279|-25|-329|-591|-789|-890|-880|-767|-563|-300|15|
326|590|787|894|883|779|575|292|-9|-313|-587|-785|-887|-884|-777|-577|-307|-9|300|576|780|884|887|
779|587|313|15|-294|-570|-775|-881|-888|-787|-596|-327|-19|295|563|767|889|890|794|601|336|28|-279|
-559|-761|-882|-898|-796|-608|-349|-38|269|548|761|877|885|801|618|348|52|-259|-538|-753|-880|-898|
-802|-618|-358|-54|249|533|749|872|899|810|622|367|63|-247|-528|-747|-873|-902|-814|-634|-371|-73|
232|520|739|870|897|817|637|385|85|-227|-507|-733|-864|-901|-823|-648|-391|-92|214|504|733|862|901|
825|651|406|99|-203|-494|-725|-860|-898|-825|-654|-408|-107|201|489|711|860|901|832|664|421|125|
-187|-476|-708|-856|-896|-836|-672|-425|-128|186|470|704|856|903|841|681|436|140|-173|-466|-698|
-848|-896|-846|-683|-434|-151|159|454|695|852|906|837|689|451|157|-156|-450|-689|-841|-901|-848|
-690|-455|-170|143|440|683|841|902|854|700|467|174|-139|-434|-680|-836|-899|-855|-704|-476|-187|129|
425|674|835|901|854|713|481|191|-116|-413|-660|-829|-907|-858|-715|-495|-202|106|407|654|830|897|
863|721|500|213|-96|-401|-647|-824|-900|-865|-730|-503|-222|89|391|647|815|896|868|730|513|229|-79|
-383|-637|-817|-897|-865|-742|-519|-239|72|381|634|810|897|875|745|523|250|-68|-367|-620|-807|-894|
-878|-754|-535|-255|51|359|623|801|897|878|752|541|266|-44|-348|-609|-800|-890|-880|-761|-545|-273|
35|346|607|794|889|878|756|552|283|-30|-329|-597|-791|-886|-879|-764|-563|-288|16|323|590|790|891|
881|773|573|300|-5|-318|-586|-781|-879|-885|-775|-579|-309|-3|311|575|779|887|886|784|586|314|9|
-298|-568|-769|-886|-887|-785|-592|-327|-17|288|563|771|879|893|791|601|322|37|-282|-555|-760|-882|
-889|-795|-604|-336|-37|265|547|761|877|896|801|612|351|44|-261|-542|-749|-879|-893|-806|-626|-360|
-57|255|535|747|875|896|807|628|367|71|-241|-522|-739|-872|-901|-808|-632|-376|-76|227|518|736|870|
895|813|635|386|85|-227|-515|-731|-865|-897|-822|-651|-389|-96|214|496|734|858|901|821|645|397|105|
-215|-490|-718|-865|-899|-832|-658|-405|-115|199|488|716|859|898|828|664|419|120|-193|-476|-711|
-857|-897|-836|-665|-422|-131|179|477|704|851|900|837|677|433|138|-170|-462|-698|-846|-896|-843|
-681|-444|-144|164|459|694|845|897|845|687|445|156|-153|-449|-687|-842|-901|-849|-692|-457|-160|142|
435|679|834|898|843|699|471|173|-136|-432|-676|-836|-897|-855|-706|-476|-183|125|424|667|835|895|
853|712|477|189|-115|-419|-658|-825|-902|-856|-715|-484|-199|108|399|660|823|901|861|719|494|213|
-100|-404|-647|-823|-899|-866|-732|-503|-221|93|393|649|818|897|870|725|507|231|-85|-384|-636|-817|
-895|-871|-735|-517|-233|71|374|638|808|898|875|741|527|245|-63|-367|-620|-809|-894|-877|-749|-529|
-252|56|357|619|810|892|875|749|545|262|-45|-346|-616|-799|-889|-875|-763|-548|-269|39|340|606|797|
891|880|760|558|283|-34|-332|-599|-788|-889|-883|-776|-560|-289|16|327|595|785|888|888|774|572|298|
-11|-317|-586|-784|-882|-889|-786|-571|-311|1|306|576|780|888|887|779|593|317|13|-301|-566|-775|
-884|-887|-784|-593|-328|-17|292|558|769|883|892|793|605|331|27|-277|-564|-765|-878|-889|-789|-601|
-337|-35|274|545|759|880|893|802|614|349|47|-259|-542|-752|-880|-897|-802|-616|-362|-53|257|534|753|
872|895|815|626|365|64|-247|-527|-737|-872|-891|-814|-633|-376|-71|236|517|737|871|896|812|638|382|
87|-230|-508|-732|-864|-896|-824|-645|-393|-93|217|510|729|867|901|826|648|398|103|-211|-495|-723|
-860|-897|-828|-654|-408|-111|202|489|714|859|901|830|660|418|119|-192|-474|-715|-858|-904|-836|
-670|-422|-122|180|475|703|850|897|841|675|435|136|-170|-462|-698|-851|-899|-842|-681|-439|-149|169|
456|690|846|904|839|691|446|157|-157|-449|-688|-841|-903|-848|-696|-455|-164|146|441|675|844|901|
856|702|462|175|-132|-431|-678|-839|-897|-856|-701|-476|-180|127|419|673|838|905|853|713|477|192|
-121|-422|-666|-831|-904|-864|-714|-490|-204|108|408|657|829|900|867|724|496|212|-98|-398|-647|-824|
-897|-863|-728|-507|-222|95|387|647|815|898|866|733|510|227|-81|-388|-632|-815|-894|-871|-739|-521|
-234|69|375|641|808|897|877|743|525|245|-65|-367|-620|-807|-896|-873|-747|-531|-253|58|354|620|803|
893|867|751|539|264|-51|-346|-615|-800|-891|-878|-758|-545|-269|38|344|599|800|895|883|763|557|282|
-28|-335|-605|-793|-892|-877|-772|-561|-290|13|323|590|787|887|880|775|570|300|-9|-322|-585|-784|
-884|-880|-774|-568|-309|5|311|577|781|886|891|779|583|314|17|-297|-572|-771|-884|-886|-788|-597|
-329|-15|294|564|767|885|888|792|602|330|27|-284|-558|-763|-883|-895|-797|-607|-340|-37|272|548|761|
876|892|803|613|350|42|-264|-537|-753|-876|-889|-806|-617|-357|-49|255|535|751|868|898|811|626|367|
66|-249|-529|-740|-871|-888|-805|-633|-371|-76|236|513|738|869|899|814|637|387|85|-231|-512|-733|
-865|-895|-823|-645|-384|-97|218|513|732|863|903|825|652|401|97|-208|-496|-722|-864|-894|-831|-653|
-404|-108|200|491|712|857|901|828|664|421|118|-200|-476|-712|-860|-899|-835|-665|-422|-131|179|475|
706|852|909|832|673|430|135|-174|-471|-701|-854|-901|-839|-682|-436|-146|167|458|691|846|897|839|
688|445|149|-164|-450|-690|-840|-906|-844|-694|-456|-166|148|444|678|837|895|846|702|458|172|-136|
-431|-679|-837|-896|-849|-698|-476|-181|131|424|667|835|901|853|711|476|190|-125|-414|-665|-832|
-900|-860|-719|-487|-199|114|406|658|827|897|864|726|496|209|-98|-400|-649|-822|-898|-863|-729|-502|
-211|94|389|643|819|901|867|733|510|225|-82|-387|-638|-816|-896|-870|-737|-514|-235|77|373|636|809|
899|873|743|527|246|-64|-369|-621|-815|-888|-876|-744|-535|-250|56|355|615|806|897|878|752|544|268|
-53|-354|-612|-807|-893|-875|-758|-545|-273|41|343|605|794|895|883|765|555|283|-31|-329|-600|-791|
-887|-878|-771|-562|-291|23|321|588|787|890|884|770|572|296|-16|-311|-587|-782|-888|-888|-778|-577|
-300|3|306|581|774|886|890|785|584|311|9|-302|-569|-772|-885|-889|-780|-592|-325|-19|294|562|764|
888|894|788|595|331|28|-283|-561|-766|-878|-893|-789|-604|-339|-39|277|551|763|880|895|796|608|349|
48|-264|-541|-755|-884|-895|-803|-617|-360|-49|259|544|745|871|895|812|617|368|64|-250|-522|-746|
-875|-896|-815|-631|-375|-70|238|519|738|865|900|813|642|378|79|-230|-516|-727|-868|-899|-814|-651|
-392|-88|224|506|721|864|902|821|646|401|102|-212|-495|-720|-863|-895|-826|-655|-407|-104|201|487|
714|862|900|833|664|411|121|-198|-484|-714|-859|-896|-834|-666|-425|-125|182|477|705|856|899|839|
677|431|134|-175|-465|-700|-852|-903|-841|-681|-444|-147|169|453|694|849|902|845|688|447|156|-164|
-451|-688|-849|-902|-850|-695|-453|-167|154|440|680|841|898|849|700|460|168|-139|-440|-669|-838|
-901|-850|-703|-472|-180|131|425|671|836|902|857|711|477|193|-115|-412|-665|-829|-908|-854|-712|
-486|-200|114|408|664|830|896|863|725|494|211|-99|-404|-652|-825|-897|-862|-725|-503|-215|95|386|
643|820|899|868|735|512|227|-84|-393|-643|-821|-896|-865|-738|-518|-235|76|372|638|812|894|873|744|
520|249|-69|-367|-625|-807|-891|-874|-751|-530|-253|62|362|622|799|894|875|750|541|262|-48|-350|
-606|-803|-891|-876|-760|-543|-269|35|341|606|792|895|880|759|559|279|-33|-331|-600|-799|-893|-884|
-767|-561|-283|27|329|590|789|891|883|767|572|297|-13|-316|-589|-786|-888|-887|-779|-577|-306|2|312|
581|783|888|886|784|585|311|8|-301|-571|-776|-885|-891|-791|-590|-323|-18|294|563|768|885|892|791|
601|327|27|-283|-555|-765|-888|-887|-792|-604|-340|-33|273|552|760|886|885|798|610|343|44|-268|-543|
-753|-880|-896|-803|-616|-358|-52|257|533|749|876|896|806|621|362|59|-248|-525|-744|-870|-901|-812|
-633|-371|-70|236|520|741|867|899|818|635|380|83|-231|-507|-728|-872|-898|-820|-650|-392|-90|217|
512|733|865|899|823|648|399|97|-218|-501|-722|-862|-895|-825|-655|-409|-108|204|489|720|861|898|830|
658|413|122|-189|-483|-711|-862|-897|-836|-671|-419|-128|181|474|703|848|904|833|678|434|137|-174|
-461|-708|-850|-904|-847|-686|-439|-144|168|462|693|851|900|841|686|449|152|-155|-455|-690|-847|
-903|-849|-690|-458|-165|156|441|680|845|893|850|696|464|169|-140|-434|-676|-844|-901|-853|-706|
-473|-179|129|425|669|840|894|854|710|476|192|-118|-421|-664|-830|-902|-859|-715|-486|-195|108|412|
660|832|902|862|724|492|203|-106|-402|-650|-828|-896|-864|-725|-504|-215|91|394|646|818|897|869|727|
508|229|-82|-387|-636|-810|-900|-866|-738|-521|-227|77|378|637|812|897|878|737|522|247|-64|-369|
-628|-812|-891|-876|-751|-528|-253|59|361|624|809|892|874|749|544|262|-46|-354|-615|-796|-901|-877|
-760|-547|-269|36|343|599|790|892|880|759|552|278|-31|-341|-603|-794|-889|-885|-772|-554|-285|23|
326|593|792|888|880|769|562|292|-16|-319|-586|-784|-882|-893|-780|-575|-301|1|312|583|781|889|885|
782|580|317|6|-299|-569|-771|-890|-896|-781|-586|-317|-14|292|570|770|886|892|791|591|327|21|-278|
-559|-768|-880|-899|-794|-600|-339|-32|276|552|761|879|894|797|606|346|43|-268|-544|-754|-872|-891|
-806|-616|-355|-51|260|534|753|876|890|811|622|364|68|-251|-527|-744|-876|-895|-806|-634|-372|-65|
243|518|739|869|899|810|637|382|80|-234|-513|-731|-872|-891|-823|-645|-385|-87|222|502|727|864|902|
824|648|401|97|-209|-502|-717|-857|-896|-821|-651|-415|-107|201|493|717|860|896|828|661|413|120|
-195|-481|-716|-858|-896|-836|-667|-424|-122|186|475|703|855|901|833|681|433|135|-178|-460|-699|
-855|-903|-840|-679|-438|-145|167|455|694|850|901|845|685|445|158|-158|-446|-699|-843|-902|-851|
-690|-458|-160|149|440|683|846|900|848|701|457|172|-144|-436|-676|-834|-899|-849|-703|-470|-173|135|
428|676|841|896|848|713|479|188|-117|-426|-660|-831|-901|-855|-716|-482|-198|110|408|661|827|896|
859|722|491|208|-106|-406|-651|-822|-903|-863|-725|-503|-215|91|398|648|822|896|871|738|507|226|-90|
-386|-640|-812|-898|-864|-730|-517|-233|74|377|635|810|895|870|737|522|240|-66|-370|-628|-811|-896|
-871|-749|-534|-252|56|364|625|803|893|876|745|534|262|-44|-354|-614|-799|-891|-878|-758|-541|-270|
46|346|612|797|901|880|761|552|280|-33|-339|-602|-791|-891|-885|-767|-551|-286|14|328|590|795|892|
873|771|571|293|-19|-317|-590|-785|-890|-887|-779|-575|-303|1|308|579|777|888|885|783|578|308|6|
-298|-569|-771|-888|-887|-788|-590|-321|-19|293|566|774|882|888|791|597|326|26|-281|-562|-765|-886|
-896|-791|-601|-338|-30|278|550|760|883|885|796|607|348|44|-267|-545|-759|-874|-899|-804|-612|-356|
-48|257|533|750|867|896|804|620|362|63|-253|-532|-742|-874|-894|-808|-632|-375|-69|234|525|742|870|
899|816|633|379|87|-230|-511|-734|-867|-897|-814|-642|-389|-83|222|511|728|866|898|822|650|396|92|
-209|-498|-725|-861|-891|-827|-650|-407|-110|202|485|715|862|898|826|661|414|116|-199|-487|-718|
-855|-903|-827|-673|-424|-119|187|475|703|853|902|835|675|432|132|-188|-467|-701|-850|-899|-846|
-677|-436|-140|164|456|692|852|896|844|689|448|151|-162|-452|-683|-840|-901|-849|-693|-452|-165|149|
447|683|843|896|849|699|464|170|-140|-437|-678|-835|-905|-852|-705|-468|-180|132|427|674|842|904|
855|711|474|187|-123|-420|-667|-830|-904|-859|-709|-484|-192|114|412|657|823|895|862|721|489|203|
-106|-399|-646|-822|-903|-860|-728|-501|-215|96|391|648|821|899|864|726|502|224|-88|-389|-640|-821|
-897|-868|-738|-518|-233|78|378|632|811|893|871|733|524|249|-72|-368|-631|-812|-896|-877|-742|-529|
-251|54|362|617|808|893|872|753|537|265|-56|-345|-619|-806|-892|-878|-758|-546|-265|44|348|604|791|
893|882|766|551|277|-33|-338|-601|-790|-889|-885|-770|-558|-281|22|327|590|788|890|883|774|571|292|
-11|-316|-583|-785|-883|-887|-781|-570|-303|-1|309|577|775|887|890|780|575|304|5|-300|-570|-773|
-882|-894|-782|-588|-317|-12|297|562|772|883|887|793|595|326|24|-286|-559|-763|-882|-892|-791|-600|
-337|-31|279|549|768|883|889|799|610|342|45|-265|-547|-759|-874|-896|-805|-615|-355|-51|261|536|747|
873|895|809|621|359|61|-251|-531|-747|-876|-893|-807|-632|-374|-75|242|524|738|873|897|813|629|377|
74|-232|-513|-731|-868|-901|-821|-643|-389|-93|220|511|734|870|898|820|648|398|95|-216|-499|-724|
-860|-902|-827|-656|-400|-106|209|490|717|860|897|828|656|415|116|-203|-476|-715|-854|-897|-834|
-664|-418|-127|188|479|702|851|903|840|669|430|133|-176|-465|-703|-854|-898|-840|-678|-435|-144|174|
461|696|852|898|846|687|449|145|-162|-453|-691|-844|-902|-844|-686|-451|-160|154|443|686|845|897|
853|695|460|169|-141|-439|-677|-838|-904|-854|-701|-468|-176|134|421|674|836|898|855|711|477|186|
-123|-425|-659|-835|-900|-859|-714|-484|-191|116|410|661|827|897|860|720|493|204|-105|-403|-651|
-826|-899|-869|-721|-504|-209|99|393|649|818|895|869|729|506|221|-86|-395|-643|-821|-903|-868|-736|
-513|-232|77|378|645|817|892|871|740|519|242|-71|-374|-629|-809|-890|-866|-746|-529|-252|58|367|618|
806|894|869|752|537|258|-48|-358|-612|-804|-889|-876|-756|-541|-267|39|351|605|800|893|883|757|549|
275|-33|-341|-605|-793|-888|-883|-770|-555|-288|20|330|596|786|890|883|768|567|293|-7|-312|-584|
-787|-891|-885|-778|-572|-300|-2|310|573|784|892|884|780|582|310|3|-298|-571|-777|-883|-889|-785|
-584|-324|-8|295|567|772|886|878|791|591|328|23|-286|-559|-769|-883|-891|-790|-606|-337|-34|276|553|
769|879|891|794|608|344|44|-271|-547|-759|-879|-895|-800|-616|-353|-50|263|535|751|873|891|804|619|
364|63|-253|-527|-744|-873|-895|-801|-629|-366|-65|241|528|742|871|898|812|632|376|75|-236|-515|
-734|-864|-893|-815|-642|-382|-92|
