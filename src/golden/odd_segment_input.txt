0.04974|0.53913|0.25398|-0.34822|-0.33138|0.30023|0.52394|0.00713|-0.44311|-0.12072|0.48041|0.39163|
-0.22856|-0.41614|0.13892|0.54792|0.17325|-0.39275|-0.26936|0.37235|0.49089|-0.07727|-0.44828|
-0.03449|0.51769|0.32502|-0.29448|-0.37904|0.22480|0.54258|0.08888|-0.42487|-0.19683|0.43347|
0.44587|-0.15733|-0.43850|0.05421|0.54020|0.25038|-0.35044|-0.32839|0.30407|0.52273|0.00372|
-0.44341|-0.11670|0.48263|0.38891|-0.23146|-0.41458|0.14275|0.54823|0.16959|-0.39462|-0.26610|
0.37525|0.48917|-0.08101|-0.44779|-0.03101|0.51871|0.32187|-0.29714|-0.37713|0.22807|0.54181|
0.08493|-0.42612|-0.19362|0.43598|0.44334|-0.16114|-0.43735|0.05807|0.54053|0.24654|-0.35264|
-0.32591|0.30749|0.52115|-0.00074|-0.44420|-0.11284|0.48466|0.38598|-0.23436|-0.41365|0.14656|
0.54811|0.16546|-0.39616|-0.26317|0.37847|0.48765|-0.08429|-0.44779|-0.02679|0.51985|0.31840|
-0.29960|-0.37498|0.23148|0.54132|0.08150|-0.42744|-0.19009|0.43841|0.44064|-0.16451|-0.43716|
0.06193|0.54131|0.24333|-0.35493|-0.32312|0.31078|0.52010|-0.00424|-0.44402|-0.10865|0.48691|
0.38316|-0.23815|-0.41154|0.15056|0.54857|0.16198|-0.39845|-0.25979|0.38141|0.48558|-0.08828|
-0.44749|-0.02260|0.52102|0.31539|-0.30260|-0.37308|0.23583|0.54049|0.07685|-0.42801|-0.18663|
0.44115|0.43860|-0.16758|-0.43609|0.06608|0.54180|0.23978|-0.35700|-0.32087|0.31451|0.51875|
-0.00825|-0.44481|-0.10517|0.48865|0.38032|-0.24113|-0.41031|0.15461|0.54783|0.15789|-0.39966|
-0.25688|0.38437|0.48397|-0.09196|-0.44739|-0.01854|0.52248|0.31244|-0.30519|-0.37073|0.23917|
0.53994|0.07334|-0.42954|-0.18290|0.44360|0.43640|-0.17148|-0.43485|0.07061|0.54220|0.23566|
-0.35951|-0.31777|0.31784|0.51761|-0.01209|-0.44557|-0.10134|0.49024|0.37741|-0.24422|-0.40896|
0.15839|# take 2|0.54813|0.15476|-0.40169|-0.25357|0.38720|0.48222|-0.09554|-0.44722|-0.01462|
0.52412|0.30913|-0.30821|-0.36882|0.24309|0.53940|0.06967|-0.43035|-0.17934|0.44609|0.43380|
-0.17510|-0.43420|0.07440|0.54326|0.23245|-0.36160|-0.31525|0.32125|0.51660|-0.01627|-0.44581|
-0.09758|0.49269|0.37398|-0.24708|-0.40748|0.16223|0.54809|0.15072|-0.40359|-0.25079|0.39020|
0.47989|-0.09925|-0.44695|-0.01067|0.52458|0.30559|-0.31076|-0.36633|0.24659|0.53876|0.06546|
-0.43107|-0.17551|0.44818|0.43135|-0.17850|-0.43379|0.07847|0.54361|0.22910|-0.36334|-0.31304|
0.32436|0.51495|-0.01971|-0.44606|-0.09383|0.49399|0.37162|-0.25063|-0.40604|0.16610|0.54765|
0.14700|-0.40465|-0.24722|0.39335|0.47826|-0.10315|-0.44653|-0.00662|0.52609|0.30199|-0.31333|
-0.36413|0.25030|0.53743|0.06167|-0.43240|-0.17214|0.45075|0.42883|-0.18213|-0.43258|0.08232|
0.54397|0.22528|-0.36579|-0.31013|0.32783|0.51370|-0.02327|-0.44645|-0.08991|0.49596|0.36886|
-0.25356|-0.40406|0.17024|0.54780|0.14278|-0.40620|-0.24420|0.39592|0.47579|-0.10694|-0.44635|
-0.00222|0.52755|0.29866|-0.31614|-0.36204|0.25398|0.53670|0.05792|-0.43312|-0.16859|0.45332|
0.42631|-0.18527|-0.43159|0.08634|0.54442|0.22183|-0.36772|-0.30725|0.33108|0.51188|-0.02747|
-0.44677|-0.08596|0.49746|0.36525|-0.25662|-0.40227|0.17403|0.54726|0.13903|-0.40784|-0.24111|
0.39856|0.47385|-0.11058|-0.44630|0.00115|0.52811|0.29541|-0.31884|-0.35982|0.25759|0.53618|0.05353|
-0.43390|-0.16532|0.45527|0.42356|-0.18872|-0.43022|0.09063|0.54491|0.21799|-0.36964|-0.30432|
0.33429|0.51068|-0.03135|-0.44735|-0.08215|0.49924|0.36291|-0.25941|-0.40087|0.17780|0.54714|
0.13496|-0.40913|-0.23777|0.40178|0.47201|-0.11424|-0.44538|0.00566|0.52938|0.29194|-0.32119|
-0.35702|0.26130|0.53497|0.05007|-0.43544|-0.16131|0.45740|0.42115|-0.19211|-0.42964|0.09460|
0.54543|0.21443|-0.37191|-0.30172|0.33778|0.50926|-0.03524|-0.44720|-0.07791|0.50078|0.35978|
-0.26251|-0.39913|0.18223|0.54751|0.13124|-0.41089|-0.23416|0.40435|0.46997|-0.11820|-0.44481|
0.00958|0.53018|0.28885|-0.32379|-0.35546|0.26470|0.53461|0.04592|-0.43586|-0.15790|0.45968|0.41883|
-0.19530|-0.42827|0.09846|0.54592|0.21068|-0.37378|-0.29883|0.34096|0.50778|-0.03956|-0.44740|
-0.07391|0.50268|0.35657|-0.26541|-0.39729|0.18557|0.54659|0.12740|-0.41234|-0.23088|0.40702|
0.46791|-0.12144|-0.44435|0.01327|0.53120|0.28485|-0.32624|-0.35324|0.26876|0.53353|0.04257|
-0.43702|-0.15408|0.46211|0.41562|-0.19865|0.9|0.9|0.9|0.20694|-0.37602|-0.29617|0.34392|0.50657|
-0.04269|-0.44760|-0.07006|0.50397|0.35357|-0.26863|-0.39631|0.18959|0.54656|0.12389|-0.41336|
-0.22776|0.41002|0.46546|-0.12523|-0.44351|0.01762|0.53238|0.28223|-0.32885|-0.35076|0.27229|
0.53245|0.03806|-0.43762|-0.15050|0.46395|0.41346|-0.20215|-0.42629|0.10650|0.54670|0.20260|
-0.37788|-0.29307|0.34735|0.50447|-0.04682|-0.44762|-0.06655|0.50612|0.35011|-0.27138|-0.39409|
0.19399|0.54623|0.11954|-0.41480|-0.22462|0.41277|0.46364|-0.12902|-0.44381|0.02165|0.53340|0.27831|
-0.33156|-0.34830|0.27571|0.53103|0.03407|-0.43801|-0.14678|0.46629|0.41059|-0.20554|-0.42503|
0.11059|0.54695|0.19937|-0.37990|-0.29018|0.35047|0.50310|-0.05046|-0.44807|-0.06229|0.50725|
0.34700|-0.27402|-0.39195|0.19717|0.54579|0.11607|-0.41630|-0.22124|0.41548|0.46156|-0.13253|
-0.44292|0.02538|0.53384|0.27510|-0.33346|-0.34631|0.27923|0.53087|0.03050|-0.43890|-0.14278|
0.46865|0.40791|-0.20846|-0.42376|0.11441|0.54682|0.19578|-0.38223|-0.28681|0.35385|0.50154|
-0.05442|-0.44790|-0.05894|0.50870|0.34424|-0.27763|-0.39064|0.20113|0.54550|0.11235|-0.41763|
-0.21761|0.41803|0.45901|-0.13627|-0.44265|0.02983|0.53521|0.27165|-0.33638|-0.34343|0.28303|
0.52967|0.02666|-0.43968|-0.13972|0.47084|0.40539|-0.21196|-0.42257|0.11840|0.54769|0.19242|
-0.38372|-0.28406|0.35691|0.50010|-0.05836|-0.44786|-0.05444|0.51007|0.34098|-0.28009|-0.38880|
0.20511|0.54491|0.10822|-0.41887|-0.21430|0.42079|0.45701|-0.13965|-0.44214|0.03407|0.53602|0.26803|
-0.33871|-0.34098|0.28644|0.52872|0.02285|-0.44049|-0.13527|0.47305|0.40272|-0.21559|-0.42132|
0.12274|0.54735|0.18842|-0.38574|-0.28121|0.35998|0.49786|-0.06238|-0.44826|-0.05092|0.51229|
0.33816|-0.28284|-0.38664|0.20922|0.54417|0.10439|-0.42043|-0.21076|0.42337|0.45520|-0.14343|
-0.44122|0.03805|0.53683|0.26453|-0.34079|-0.33899|0.29009|0.52720|0.01880|-0.44163|-0.13190|
0.47445|0.40027|-0.21872|-0.42010|0.12650|0.54770|0.18440|-0.38755|-0.27820|0.36311|0.49643|
-0.06566|-0.44797|-0.04659|0.51333|0.33469|-0.28636|-0.38497|0.21316|0.54403|0.10052|-0.42165|
-0.20759|0.42620|0.45303|-0.14673|-0.44088|0.04153|0.53765|0.26136|-0.34326|-0.33635|0.29357|
0.52613|0.01522|-0.44149|-0.12783|0.47658|0.39744|-0.22155|-0.41889|0.13079|0.54791|0.18050|
-0.38970|-0.27551|0.36609|0.49474|-0.06974|-0.44826|-0.04275|0.51497|0.33146|-0.28860|-0.38271|
0.21659|0.54356|0.09652|-0.42263|-0.20390|0.42854|0.45035|-0.15038|-0.44006|0.04622|0.53821|0.25745|
-0.34599|-0.33380|0.29708|0.52546|0.01106|-0.44243|-0.12422|0.47884|0.39419|-0.22498|-0.41736|
0.13459|0.54787|0.17730|-0.39124|-0.27255|0.36913|0.49233|-0.07312|-0.44794|-0.03855|0.51575|
0.32852|-0.29169|-0.38093|0.22079|0.54312|0.09248|-0.42394|-0.20060|0.43109|0.44793|-0.15391|
-0.43925|0.04990|0.53941|0.25371|-0.34813|-0.33142|0.30055|0.52398|0.00753|-0.44313|-0.12081|
0.48070|0.39154|-0.22819|-0.41635|0.13861|0.54842|0.17336|-0.39276|-0.26920|0.37215|0.49139|
-0.07672|-0.44797|-0.03468|0.51736|0.32528|-0.29450|-0.37863|0.22429|0.54247|0.08908|-0.42521|
-0.19751|0.43374|0.44559|-0.15781|-0.43859|0.05420|0.53985|0.25057|-0.35049|-0.32864|0.30360|
0.52245|0.00332|-0.44351|-0.11697|0.48293|0.38941|-0.23134|-0.41465|0.14238|0.54779|0.16950|
-0.39487|-0.26606|0.37519|0.48934|-0.08090|-0.44781|-0.03078|0.51870|0.32188|-0.29710|-0.37694|
0.22783|0.54158|0.08491|-0.42631|-0.19370|0.43617|0.44374|-0.16099|-0.43785|0.05822|0.54079|0.24686|
-0.35281|-0.32596|0.30769|0.52113|-0.00055|-0.44408|-0.11270|0.48515|0.38595|-0.23468|-0.41306|
0.14693|0.54856|0.16572|-0.39592|-0.26310|0.37852|0.48743|-0.08443|-0.44779|-0.02651|0.52001|
0.31869|-0.30018|-0.37512|0.23183|0.54128|0.08127|-0.42723|-0.19037|0.43864|0.44137|-0.16462|
-0.43685|0.06229|0.54132|0.24331|-0.35465|-0.32334|0.31143|0.52001|-0.00427|-0.44445|-0.10930|
0.48703|0.38330|-0.23776|-0.41160|0.15032|0.54820|0.16218|-0.39811|-0.26011|0.38156|0.48545|
-0.08844|-0.44737|-0.02230|0.52160|0.31547|-0.30245|-0.37292|0.23530|0.54056|0.07710|-0.42841|
-0.18668|0.44105|0.43831|-0.16829|-0.43603|0.06619|0.54189|0.23969|-0.35699|-0.32089|0.31396|
0.51894|-0.00784|-0.44485|-0.10503|0.48868|0.38012|-0.24100|-0.41042|0.15443|0.54843|0.15811|
-0.39981|-0.25713|0.38435|0.48426|-0.09196|-0.44684|-0.01859|0.52251|0.31181|-0.30551|-0.37064|
0.23880|0.53986|0.07355|-0.42927|-0.18344|0.44324|0.43608|-0.17193|-0.43531|0.07005|0.54256|0.23604|
-0.35933|-0.31812|0.31775|0.51761|-0.01250|-0.44523|-0.10131|0.49017|0.37724|-0.24405|-0.40904|
0.15853||0.15434|-0.40098|-0.25347|0.38755|0.48220|-0.09575|-0.44706|-0.01447|0.52378|0.30852|
-0.30788|-0.36839|0.24315|0.53928|0.06930|-0.43031|-0.17944|0.44607|0.43368|-0.17500|-0.43463|
0.07435|0.54279|0.23210|-0.36159|-0.31543|0.32093|0.51647|-0.01590|-0.44600|-0.09767|0.49210|
0.37500|-0.24745|-0.40745|0.16249|0.54802|0.15051|-0.40267|-0.25086|0.39038|0.47982|-0.09914|
-0.44650|-0.01068|0.52506|0.30531|-0.31096|-0.36643|0.24629|0.53870|0.06532|-0.43097|-0.17590|
0.44820|0.43112|-0.17829|-0.43390|0.07847|0.54345|0.22865|-0.36382|-0.31279|0.32456|0.51502|
-0.01975|-0.44642|-0.09340|0.49410|0.37152|-0.25065|-0.40560|0.16632|0.54789|0.14692|-0.40417|
-0.24729|0.39281|0.47813|-0.10343|-0.44651|-0.00686|0.52641|0.30257|-0.31386|-0.36451|0.25033|
0.53716|0.06148|-0.43241|-0.17226|0.45032|0.42881|-0.18170|-0.43234|0.08220|0.54391|0.22503|
-0.36549|
