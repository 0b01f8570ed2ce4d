0.37068|0.63403|0.832892|0.947564|0.961932|0.877845|0.704103|0.456602|0.171466|-0.12239|
-0.385272|-0.588217|-0.709529|-0.723085|-0.64114|-0.467177|-0.227092|0.058458|0.35278|0.618126|
0.824368|0.944023|0.966752|0.884671|0.715027|0.472417|0.185387|-0.10277|-0.370898|-0.57646|
-0.703187|-0.728016|-0.650367|-0.480795|-0.238247|0.04514|0.336933|0.602995|0.812836|0.942134|
0.96566|0.893811|0.727545|0.484377|0.204095|-0.086815|-0.361784|-0.569472|-0.697565|-0.72956|
-0.655888|-0.492863|-0.258093|0.029026|0.322345|0.592444|0.806589|0.935653|0.968726|0.897765|
0.739952|0.501708|0.220346|-0.075093|-0.345236|-0.559579|-0.689841|-0.733024|-0.666679|-0.504161|
-0.267773|0.011294|0.3003|0.570964|0.793968|0.928352|0.967106|0.909036|0.752697|0.518661|
0.238954|-0.054749|-0.325465|-0.546683|-0.686108|-0.728546|-0.673454|-0.513717|-0.284082|-0.005991|
0.28317|0.559991|0.784203|0.92076|0.969481|0.915509|0.759379|0.536816|0.256729|-0.0389|
-0.313168|-0.535747|-0.681295|-0.727677|-0.677864|-0.528486|-0.299073|-0.024131|0.268305|0.548225|
0.774438|0.917716|0.967239|0.919259|0.772945|0.548077|0.27554|-0.023569|-0.296281|-0.528436|
-0.677166|-0.728678|-0.680176|-0.537044|-0.315454|-0.040975|0.253256|0.532379|0.759871|0.91305|
0.97094|0.925255|0.78574|0.564702|0.293793|-0.003722|-0.284467|-0.515227|-0.669342|-0.727711|
-0.688663|-0.548821|-0.327276|-0.063396|0.233533|0.51644|0.74947|0.906532|0.968373|0.931953|
0.795468|0.577239|0.311603|0.013533|-0.269361|-0.502999|-0.663163|-0.728948|-0.698667|-0.561118|
-0.343551|-0.077537|0.218429|0.502419|0.738574|0.902268|0.964919|0.934987|0.804632|0.594052|
0.32582|0.024697|-0.250555|-0.493754|-0.654414|-0.730716|-0.69774|-0.568022|-0.360291|-0.091669|
0.202897|0.485196|0.724615|0.89526|0.969151|0.939817|0.820929|0.604836|0.342273|0.046809|
-0.236791|-0.477253|-0.648081|-0.725011|-0.705687|-0.583411|-0.372987|-0.110741|0.181956|0.466221|
0.715003|0.886271|0.96838|0.942898|0.825275|0.618971|0.358693|0.067827|-0.223011|-0.463096|
-0.638974|-0.724848|-0.710773|-0.587267|-0.388427|-0.126688|0.167488|0.454084|0.702898|0.875003|
0.965734|0.951774|0.837718|0.634803|0.37229|0.084016|-0.205033|-0.453278|-0.63021|-0.72287|
-0.715275|-0.600246|-0.405748|-0.14041|0.149983|0.436006|0.687072|0.870659|0.961295|0.955131|
0.843933|0.650943|0.393272|0.102545|-0.190504|-0.438837|-0.628604|-0.72201|-0.718114|-0.606426|
-0.418092|-0.158529|0.131613|0.421003|0.672861|0.861099|0.962044|0.955899|0.854058|0.66434|
0.406292|0.114161|-0.17404|-0.425287|-0.619627|-0.718189|-0.715331|-0.615766|-0.428978|-0.173233|
0.114973|0.402409|0.657639|0.850683|0.957282|0.957663|0.859826|0.674048|0.419904|0.133803|
-0.158934|-0.413314|-0.612231|-0.713138|-0.721438|-0.629717|-0.44068|-0.191611|0.092826|0.386604|
0.647845|0.842067|0.953624|0.962924|0.871289|0.689263|0.441788|0.152708|-0.139203|-0.404596|
-0.59659|-0.707628|-0.723208|-0.634941|-0.45115|-0.210664|0.080878|0.376677|0.631685|0.835086|
0.952116|0.963471|0.879092|0.703197|0.453329|0.168548|-0.122942|-0.384947|-0.589025|-0.706745|
-0.726753|-0.642575|-0.465909|-0.222895|0.060906|0.353517|0.624936|0.826412|0.945553|0.960457|
0.886909|0.714893|0.474389|0.186899|-0.106984|-0.37151|-0.583122|-0.70005|-0.725827|-0.650799|
-0.477458|-0.235288|0.042503|0.33714|0.606039|0.81463|0.939072|0.965273|0.897285|0.728299|
0.484366|0.200643|-0.086668|-0.356329|-0.565578|-0.695916|-0.729623|-0.65609|-0.496596|-0.256061|
0.027917|0.3227|0.589653|0.803856|0.936035|0.969201|0.901375|0.738681|0.501688|0.222167|
-0.073115|-0.345512|-0.56017|-0.692615|-0.729147|-0.663191|-0.504188|-0.269715|0.010531|0.302235|
0.577406|0.795768|0.930896|0.96894|0.907722|0.748114|0.513965|0.237921|-0.058132|-0.32774|
-0.550502|-0.692611|-0.731701|-0.666915|-0.516601|-0.288145|-0.007917|0.288814|0.562822|0.78329|
0.927566|0.97125|0.913189|0.762757|0.536322|0.256908|-0.037208|-0.316557|-0.537767|-0.680298|
-0.730555|-0.67417|-0.526031|-0.29876|-0.023952|0.275815|0.549389|0.771505|0.919015|0.97519|
0.918615|0.774564|0.550057|0.272087|-0.024508|-0.299008|-0.525614|-0.673567|-0.728383|-0.682164|
-0.536632|-0.314491|-0.040192|0.25372|0.531325|0.762035|0.910628|0.968551|0.92505|0.780867|
0.562129|0.2851|-0.006398|-0.283062|-0.513793|-0.669673|-0.730044|-0.690616|-0.545525|-0.329352|
-0.055427|0.234677|0.516173|0.745484|0.907869|0.971133|0.926647|0.794393|0.578982|0.302567|
0.00851|-0.270977|-0.504513|-0.665777|-0.728794|-0.692517|-0.558475|-0.343606|-0.071544|0.221554|
0.498485|0.73631|0.897432|0.96621|0.935343|0.804929|0.593231|0.319814|0.026924|-0.253378|
-0.491722|-0.656675|-0.727907|-0.69943|-0.56862|-0.358733|-0.09158|0.200623|0.485167|0.719818|
0.890509|0.967184|0.937222|0.815453|0.606878|0.337044|0.046174|-0.238289|-0.478217|-0.647587|
-0.726423|-0.704167|-0.580302|-0.373804|-0.106702|0.185263|0.468325|0.71024|0.884323|0.964022|
0.942388|0.824668|0.61973|0.35673|0.065029|-0.222668|-0.462051|-0.641891|-0.722364|-0.706431|
-0.58748|-0.39088|-0.123205|0.17256|0.461363|0.712909|0.887403|0.977077|0.962717|0.850436|
0.651296|0.390021|0.101068|-0.187758|-0.429842|-0.612057|-0.697065|-0.679911|-0.571664|-0.37207|
-0.108184|0.182461|0.470106|0.723452|0.907286|0.999969|0.990513|0.888362|0.694251|0.433687|
0.144594|-0.143846|-0.390095|-0.577037|-0.667693|-0.662769|-0.556025|-0.35877|-0.098997|0.190145|
0.479108|0.736216|0.922151|0.999969|0.999969|0.919866|0.726916|0.477928|0.184475|-0.102392|
-0.358529|-0.544945|-0.647712|-0.639695|-0.539277|-0.354873|-0.100176|0.190109|0.486763|0.740331|
0.933081|0.999969|0.999969|0.942709|0.759566|0.504732|0.219301|-0.069725|-0.325996|-0.519943|
-0.62663|-0.629932|-0.535999|-0.347356|-0.097128|0.190111|0.481023|0.739926|0.935549|0.999969|
0.999969|0.966252|0.78528|0.539155|0.24617|-0.043478|-0.297775|-0.504552|-0.613204|-0.623676|
-0.534616|-0.354721|-0.107797|0.180736|0.472129|0.735306|0.930087|0.999969|0.999969|0.975591|
0.798815|0.55577|0.26671|-0.023009|-0.285839|-0.48902|-0.605938|-0.62546|-0.545168|-0.368268|
-0.12281|0.160731|0.453872|0.719563|0.920341|0.999969|0.999969|0.980723|0.809776|0.565691|
0.283564|-0.012251|-0.277215|-0.487449|-0.60934|-0.634047|-0.560887|-0.385614|-0.14602|0.132277|
0.429708|0.694119|0.903175|0.999969|0.999969|0.977606|0.813174|0.568583|0.283331|-0.011626|
-0.2804|-0.488971|-0.615318|-0.648929|-0.578798|-0.411305|-0.179993|0.101313|0.396257|0.664574|
0.873182|0.999969|0.999969|0.96763|0.801323|0.566279|0.282583|-0.010419|-0.283362|-0.49945|
-0.634739|-0.669286|-0.604256|-0.449565|-0.214198|0.062196|0.356452|0.628172|0.845272|0.976257|
0.999969|0.950963|0.789179|0.55835|0.275503|-0.017913|-0.295234|-0.517352|-0.653613|-0.696689|
-0.640021|-0.484213|-0.257466|0.019446|0.314251|0.582607|0.803814|0.94505|0.990259|0.929858|
0.777386|0.545208|0.267443|-0.025611|-0.306927|-0.525315|-0.676988|-0.725211|-0.672586|-0.523171|
-0.30247|-0.02707|0.272592|0.549077|0.773611|0.924323|0.97041|0.919582|0.774246|0.548257|
0.274744|-0.025308|-0.300714|-0.533656|-0.674436|-0.7307|-0.680144|-0.533609|-0.315009|-0.040457|
0.25327|0.53072|0.759841|0.914256|0.969896|0.924958|0.783031|0.56426|0.289451|-0.005976|
-0.283457|-0.515673|-0.672116|-0.72669|-0.686644|-0.550684|-0.32766|-0.056271|0.233974|0.520354|
0.750239|0.908345|0.969686|0.929941|0.790994|0.579102|0.3055|0.010926|
