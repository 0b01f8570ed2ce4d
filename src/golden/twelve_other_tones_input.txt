0.05091|0.17676|0.28061|0.35849|0.42600|0.45711|0.48475|0.47708|0.46816|0.43377|0.39601|0.34716|
0.28929|0.23523|0.16428|0.10632|0.02904|-0.03398|-0.11398|-0.18673|-0.26380|-0.34940|-0.41720|
-0.51844|-0.56860|-0.72520|-0.73109|-0.44116|-0.29995|-0.19098|-0.07672|0.00068|0.09404|0.15229|
0.22500|0.27238|0.32379|0.36255|0.39384|0.42283|0.43196|0.44434|0.42970|0.41682|0.37525|0.32788|
0.25875|0.17340|0.08046|-0.03728|-0.14402|-0.27860|-0.38259|-0.50775|-0.58985|-0.67094|-0.71664|
-0.44674|-0.28055|-0.28192|-0.21819|-0.19579|-0.13939|-0.09011|-0.02718|0.04719|0.11805|0.20711|
0.27885|0.36384|0.42391|0.48298|0.51636|0.53103|0.52353|0.48281|0.42929|0.33541|0.23932|0.10931|
-0.01447|-0.15149|-0.27810|-0.38518|-0.48626|-0.51905|-0.56764|-0.39375|-0.21940|-0.33331|-0.37085|
-0.38139|-0.37719|-0.32541|-0.27383|-0.17666|-0.08514|0.03563|0.14645|0.26107|0.36575|0.44959|
0.52090|0.55355|0.57332|0.54804|0.51023|0.43558|0.34709|0.24322|0.12478|0.01805|-0.10155|-0.18182|
-0.27293|-0.30294|-0.33469|-0.28640|-0.15375|-0.33516|-0.51052|-0.53034|-0.56020|-0.51063|-0.45578|
-0.35772|-0.24690|-0.12584|0.00760|0.12561|0.24899|0.34015|0.42700|0.47731|0.51146|0.51768|0.49892|
0.46692|0.40727|0.35027|0.26842|0.20269|0.12157|0.05928|-0.00278|-0.05690|-0.08355|-0.13697|
-0.10112|-0.29216|-0.59090|-0.62181|-0.63500|-0.60509|-0.53757|-0.46357|-0.35286|-0.25564|-0.13362|
-0.03270|0.07618|0.16559|0.24453|0.31281|0.35772|0.40031|0.41516|0.43289|0.42508|0.42013|0.39891|
0.37182|0.34297|0.29376|0.25690|0.18270|0.13155|0.02748|-0.05069|-0.21880|-0.57063|-0.63403|
-0.58081|-0.57776|-0.51374|-0.47609|-0.40364|-0.34369|-0.27191|-0.19903|-0.13171|-0.05314|0.01015|
0.08884|0.15046|0.22425|0.28464|0.34615|0.40176|0.44268|0.48345|0.49423|0.50700|0.47850|0.44763|
0.37552|0.28865|0.17541|0.02137|-0.12414|-0.43637|-0.54583|-0.41466|-0.42074|-0.40617|-0.40436|
-0.40739|-0.39322|-0.39049|-0.35779|-0.33459|-0.28038|-0.22680|-0.15060|-0.06586|0.02638|0.13120|
0.22665|0.33248|0.41241|0.49356|0.54154|0.57393|0.57428|0.54140|0.48838|0.38602|0.28564|0.12477|
-0.00609|-0.21175|-0.34907|-0.18079|-0.15968|-0.24017|-0.28323|-0.36795|-0.41133|-0.46685|-0.48603|
-0.49111|-0.47019|-0.41869|-0.35387|-0.25408|-0.15450|-0.02759|0.08928|0.21379|0.32215|0.41578|
0.49172|0.53196|0.55894|0.53661|0.50740|0.43177|0.35376|0.24843|0.14017|0.04829|-0.06860|0.07252|
0.14016|-0.04304|-0.15592|-0.29168|-0.39930|-0.48197|-0.54835|-0.56741|-0.57436|-0.53219|-0.47951|
-0.38955|-0.29174|-0.17699|-0.05740|0.05461|0.16968|0.25757|0.34382|0.39400|0.43752|0.44913|0.44692|
0.43008|0.39015|0.36213|0.30295|0.29014|0.23579|0.30672|0.40227|0.15959|-0.05250|-0.19080|-0.34154|
-0.42685|-0.51375|-0.54507|-0.56554|-0.54746|-0.51007|-0.45627|-0.37835|-0.30353|-0.20728|-0.12615|
-0.03212|0.04500|0.12239|0.18937|0.24503|0.30094|0.33459|0.38120|0.39946|0.43665|0.44714|0.47150|
0.48573|0.49119|0.56733|0.33498|0.02665|-0.08458|-0.22019|-0.30082|-0.37150|-0.42189|-0.44538|
-0.46634|-0.45591|-0.45141|-0.41947|-0.39312|-0.34869|-0.30283|-0.24964|-0.18425|-0.12335|-0.04221|
0.02828|0.12009|0.19925|0.29163|0.37412|0.45054|0.52522|0.56649|0.61845|0.59848|0.61654|0.44862|
0.09833|0.01426|-0.03572|-0.10843|-0.14468|-0.21085|-0.24666|-0.30487|-0.34217|-0.38611|-0.41853|
-0.44023|-0.45689|-0.44772|-0.43579|-0.38913|-0.33941|-0.25833|-0.16908|-0.06232|0.05605|0.17053|
0.29663|0.39517|0.50099|0.55819|0.61106|0.60508|0.56946|0.47918|0.17658|0.10327|0.18394|0.13839|
0.11915|0.05078|-0.01823|-0.10160|-0.19723|-0.28086|-0.37436|-0.43879|-0.50406|-0.53186|-0.54707|
-0.52815|-0.48365|-0.41760|-0.32047|-0.21825|-0.08842|0.02900|0.16067|0.26862|0.36893|0.44361|
0.48213|0.50669|0.46192|0.43153|0.25564|0.19258|0.39010|0.40731|0.36470|0.30605|0.19548|0.09408|
-0.04278|-0.15719|-0.28322|-0.38303|-0.46877|-0.53010|-0.55782|-0.56795|-0.53615|-0.49392|-0.41443|
-0.33196|-0.22768|-0.12349|-0.02191|0.08066|0.15756|0.23873|0.27700|0.32409|0.32363|0.33418|0.30974|
0.28370|0.53414|0.64342|0.54949|0.48910|0.35978|0.24352|0.10475|-0.02720|-0.14790|-0.26430|-0.34830|
-0.42789|-0.46752|-0.49984|-0.49744|-0.48319|-0.44951|-0.40033|-0.34854|-0.27835|-0.22028|-0.14406|
-0.08588|-0.01413|0.04380|0.10447|0.17108|0.22079|0.31284|0.35607|0.58724|0.78072|0.64769|0.55317|
0.44994|0.32980|0.22976|0.10860|0.01899|-0.08502|-0.16003|-0.23636|-0.29374|-0.34116|-0.38212|
-0.40326|-0.42704|-0.42672|-0.43216|-0.41391|-0.39590|-0.35975|-0.31265|-0.25805|-0.17653|-0.10153|
0.01293|0.10958|0.25241|0.37242|0.54481|0.76934|0.64549|0.48909|0.45061|0.36385|0.32084|0.25159|
0.19779|0.13550|0.06931|0.00777|-0.06929|-0.13408|-0.21533|-0.28056|-0.35471|-0.41209|-0.46354|
-0.50086|-0.51375|-0.51688|-0.48106|-0.43860|-0.35291|-0.26148|-0.13604|-0.00230|0.13881|0.29885|
0.41805|0.60604|0.53932|0.33284|0.35926|0.36498|0.37573|0.38639|0.36776|0.35457|0.30043|0.24904|
0.16276|0.07597|-0.02977|-0.13782|-0.24274|-0.34950|-0.43085|-0.50854|-0.54796|-0.57533|-0.56079|
-0.52529|-0.45935|-0.36472|-0.26182|-0.12596|-0.01228|0.13189|0.22236|0.33244|0.33685|0.13640|
0.19728|0.34291|0.40282|0.48591|0.50495|0.51972|0.48788|0.43528|0.35656|0.25087|0.14183|0.01035|
-0.10646|-0.23209|-0.33114|-0.42281|-0.48540|-0.52220|-0.53777|-0.51672|-0.48588|-0.41705|-0.35297|
-0.25962|-0.18018|-0.09394|-0.01938|0.02147|0.07087|-0.05314|0.00945|0.29199|0.41109|0.51804|
0.57647|0.59256|0.58818|0.53357|0.47374|0.37190|0.27492|0.15552|0.04488|-0.06579|-0.16877|-0.25168|
-0.32927|-0.37475|-0.41909|-0.43011|-0.43908|-0.42628|-0.40630|-0.38228|-0.34341|-0.32101|-0.27036|
-0.25762|-0.20108|-0.21210|-0.15459|0.20150|0.39540|0.46686|0.54871|0.55589|0.56912|0.53304|0.49491|
0.43233|0.36174|0.28861|0.20172|0.12836|0.04118|-0.02722|-0.10610|-0.16911|-0.23357|-0.29146|
-0.33974|-0.39194|-0.42242|-0.46300|-0.47292|-0.49204|-0.47734|-0.45828|-0.41555|-0.33466|-0.26357|
0.07253|0.33566|0.33960|0.39935|0.41550|0.43272|0.44193|0.43262|0.43259|0.40637|0.39219|0.35203|
0.31789|0.26405|0.20492|0.13777|0.05475|-0.02528|-0.12540|-0.21206|-0.31314|-0.39403|-0.47462|
-0.53373|-0.57032|-0.59066|-0.56179|-0.52868|-0.41696|-0.32002|-0.07575|0.20747|0.15985|0.14283|
0.19186|0.21422|0.27978|0.31778|0.37857|0.41508|0.45190|0.47043|0.46753|0.45334|0.40391|0.34806|
0.25682|0.16260|0.04466|-0.07258|-0.19279|-0.31083|-0.40603|-0.49670|-0.54279|-0.58102|-0.56345|
-0.53351|-0.45202|-0.34523|-0.21575|0.01204|-0.04779|-0.16852|-0.08441|-0.02547|0.08208|0.18354|
0.28539|0.38659|0.45809|0.52485|0.54817|0.56154|0.53078|0.48302|0.40470|0.30649|0.19789|0.07192|
-0.04252|-0.16710|-0.26302|-0.35678|-0.41562|-0.45765|-0.47342|-0.45514|-0.43366|-0.36238|-0.32517|
-0.21478|-0.25850|-0.45733|-0.36863|-0.23111|-0.10809|0.04990|0.17155|0.30896|0.40220|0.48961|
0.53779|0.56224|0.55957|0.52412|0.47626|0.39614|0.31755|0.21613|0.12425|0.02605|-0.06244|-0.13896|
-0.21203|-0.25893|-0.31215|-0.33053|-0.36596|-0.36977|-0.39424|-0.41111|-0.44465|-0.65490|-0.60364|
-0.37139|-0.24428|-0.07586|0.05062|0.17684|0.28085|0.35833|0.42631|0.45718|0.48485|0.47684|0.46802|
0.43393|0.39570|0.34790|0.28930|0.23505|0.16419|0.10648|0.02897|-0.03397|-0.11400|-0.18661|-0.26373|
-0.34952|-0.41736|-0.51862|-0.56862|-0.72541|-0.73132|-0.44125|-0.29975|-0.19045|-0.07701|0.00015|
0.09406|0.15197|0.22555|0.27224|0.32418|0.36257|0.39360|0.42277|0.43184|0.44466|0.42944|0.41694|
0.37549|0.32778|0.25854|0.17301|0.08039|-0.03737|-0.14398|-0.27874|-0.38305|-0.50756|-0.58994|
-0.67065|-0.71654|-0.44677|-0.28051|-0.28204|-0.21824|-0.19641|-0.13909|-0.09056|-0.02728|0.04705|
0.11835|0.20667|0.27905|0.36387|0.42435|0.48321|0.51664|0.53127|0.52387|0.48253|0.42878|0.33568|
0.23895|0.10905|-0.01402|-0.15157|-0.27798|-0.38504|-0.48607|-0.51919|-0.56765|-0.39377|-0.21961|
-0.33346|-0.37079|-0.38129|-0.37722|-0.32560|-0.27384|-0.17625|-0.08467|0.03526|0.14681|0.26161|
0.36607|0.44948|0.52055|0.55360|0.57333|0.54774|0.51019|0.43615|0.34761|0.24294|0.12453|0.01803|
-0.10174|-0.18191|-0.27291|-0.30295|-0.33459|-0.28641|-0.15403|-0.33502|-0.51073|-0.53025|-0.56016|
-0.51031|-0.45621|-0.35789|-0.24719|-0.12607|0.00774|0.12545|0.24928|0.34024|0.42679|0.47720|
0.51210|0.51765|0.49929|0.46713|0.40701|0.35019|0.26855|0.20312|0.12148|0.05937|-0.00251|-0.05696|
-0.08393|-0.13754|-0.10146|-0.29230|-0.59130|-0.62165|-0.63462|-0.60522|-0.53714|-0.46359|-0.35284|
-0.25566|-0.13389|-0.03215|0.07575|0.16564|0.24451|0.31252|0.35771|0.40030|0.41521|0.43287|0.42508|
0.41981|0.39867|0.37187|0.34257|0.29373|0.25659|0.18262|0.13187|0.02751|-0.05050|-0.21869|-0.57073|
-0.63450|-0.58079|-0.57816|-0.51401|-0.47631|-0.40395|-0.34377|-0.27184|-0.19886|-0.13164|-0.05284|
0.00983|0.08877|0.15038|0.22380|0.28463|0.34621|0.40191|0.44287|0.48375|0.49452|0.50654|0.47870|
0.44714|0.37594|0.28855|0.17593|0.02103|-0.12401|-0.43578|-0.54590|-0.41474|-0.42060|-0.40615|
-0.40423|-0.40706|-0.39325|-0.39052|-0.35799|-0.33513|-0.28046|-0.22651|-0.15033|
