2.07975|1.27078|0.49137|0.83133|1.72088|1.79682|0.89953|0.32294|0.98634|2.06007|2.06558|0.91976|
0.11229|0.69573|1.86876|2.08561|1.15235|0.42551|0.87138|1.75229|1.73449|0.83795|0.40017|1.14967|
2.10637|1.90641|0.71950|0.10183|0.88778|2.03433|2.05116|1.00008|0.35705|0.92906|1.79736|1.69124|
0.79735|0.47747|1.28204|2.10878|1.72836|0.55046|0.15359|1.10442|2.16926|1.96593|0.82942|0.30225|
1.00818|1.86346|1.65965|0.76289|0.54380|1.38016|2.07400|1.54878|0.43133|0.25391|1.32816|2.25986|
1.83165|0.64605|0.27160|1.11661|1.94082|1.62596|0.72336|0.59762|1.45227|2.02175|1.38542|0.35663|
0.39542|1.54093|2.29664|1.65763|0.46929|0.28121|1.26085|2.02402|1.58338|0.66790|0.63529|1.50360|
1.95776|1.24145|0.33253|0.55914|1.72065|2.27899|1.45186|0.31324|0.33630|1.43346|2.10324|1.51428|
0.59383|0.66166|1.54993|1.89721|1.13507|0.34492|0.72982|1.86091|2.20510|1.23407|0.19327|0.44283|
1.62287|2.15723|1.41158|0.50380|0.68509|1.59600|1.84894|1.05650|0.38549|0.89195|1.95472|2.08931|
1.01566|0.12336|0.60228|1.81781|2.17399|1.27394|0.40937|0.72118|1.65379|1.81925|0.99981|0.43582|
1.03111|2.00479|1.94579|0.82270|0.10790|0.79389|1.99329|2.14183|1.10335|0.31543|0.77635|1.73093|
1.80261|0.95125|0.48069|1.14352|2.01354|1.78530|0.65962|0.15238|1.01228|2.13581|2.05656|0.91326|
0.24053|0.86218|1.82489|1.79071|0.90188|0.51675|1.22783|1.99549|1.62712|0.54295|0.24391|1.23204|
2.23312|1.92251|0.71504|0.20016|0.98882|1.93603|1.77298|0.83921|0.53590|1.29219|1.96389|1.48826|
0.47253|0.37259|1.43512|2.27508|1.74413|0.52049|0.19871|1.14707|2.04879|1.73156|0.75541|0.54054|
1.34730|1.92775|1.37132|0.44207|0.52060|1.60910|2.26164|1.54061|0.35596|0.25473|1.33909|2.14641|
1.65884|0.65175|0.54329|1.40049|1.90108|1.28161|0.44407|0.66693|1.74188|2.19708|1.32796|0.23165|
0.36393|1.54679|2.21432|1.54418|0.53120|0.55284|1.46346|1.88931|1.21773|0.46483|0.79933|1.83302|
2.09476|1.11752|0.15834|0.52003|1.75219|2.23930|1.39132|0.40627|0.57837|1.54610|1.89227|1.16236|
0.48315|0.91395|1.88200|1.96842|0.93176|0.14028|0.71430|1.93787|2.21022|1.20887|0.29222|0.63500|
1.65297|1.90473|1.11093|0.49898|1.00324|1.90113|1.83305|0.77959|0.17872|0.92437|2.08416|2.12796|
1.00146|0.20073|0.72662|1.78066|1.91533|1.04609|0.49784|1.07305|1.90138|1.70241|0.66968|0.25895|
1.13243|2.18216|1.99608|0.79077|0.14487|0.86065|1.91755|1.90677|0.96061|0.48330|1.12931|1.89141|
1.58978|0.60308|0.36978|1.32615|2.22646|1.82165|0.59338|0.14369|1.03773|2.05428|1.86863|0.84786|
