6457|17112|-6496|-17109|6477|17133|-6419|-17094|6484|17183|-6489|-17020|6509|17255|
-6475|-17305|6436|17122|-6476|-17190|6608|17180|-6483|-17192|6510|17334|-6484|-17108|
6579|17160|-6460|-17219|6508|17206|-6500|-17224|6595|17180|-6459|-17096|6539|17257|
-6418|-17131|6604|17111|-6384|-17194|6397|17158|-6585|-17197|6412|17136|-6484|-17187|
6454|17182|-6507|-17192|6501|17183|-6449|-17292|6472|17204|-6525|-17229|6475|17209|
-6427|-17207|6485|17217|-6516|-17312|6518|17173|-6536|-17158|6504|17162|-6632|-17299|
6502|17189|-6475|-17183|6473|17120|-6567|-17204|6433|17241|-6581|-17303|6490|17090|
-6404|-17256|6498|17181|-6551|-17302|6390|17248|-6440|-17066|6414|17230|-6502|-17145|
6471|17239|-6448|-17160|6588|17186|-6409|-17238|6601|17031|-6501|-17244|6502|17258|
-6458|-17190|6604|17107|-6550|-17105|6521|17072|-6481|-17267|6590|17265|-6534|-17118|
6451|17251|-6467|-17204|6416|17179|-6639|-17230|6390|17269|-6559|-17342|6536|17218|
-6532|-17069|6548|17200|-6540|-17373|6530|17254|-6537|-17281|6499|17096|-6501|-17150|
6592|17212|-6490|-17151|6585|17177|-6575|-17244|6426|17143|-6509|-17175|6511|17200|
-6523|-17171|6555|17242|-6412|-17213|6486|17298|-6489|-17171|6481|17254|-6526|-17257|
6498|17170|-6451|-17219|6509|17183|-6481|-17234|6568|17111|-6525|-17239|6540|17198|
-6472|-17216|6458|17129|-6521|-17228|6518|17217|-6443|-17202|6457|17132|-6498|-17174|
6618|17207|-6396|-17084|6439|17269|-6433|-17115|6501|17253|-6530|-17200|6503|17303|
-6514|-17139|6505|17154|-6487|-17156|6459|17234|-6544|-17249|6515|17182|-6560|-17294|
6503|17211|-6529|-17185|6410|17220|-6476|-17179|6465|17201|-6494|-17132|6518|17211|
-6545|-17144|6572|17166|-6463|-17178|6499|17119|-6396|-17308|6520|17173|-6433|-17221|
6504|17233|-6474|-17227|6542|17220|-6442|-17227|6499|17173|-6552|-17181|6526|17281|
-6521|-17173|6570|17189|-6498|-17188|6460|17137|-6435|-17186|6497|17122|-6494|-17126|
6433|17143|-6435|-17111|6594|17163|-6466|-17241|6533|17174|-6490|-17116|6522|17182|
-6498|-17180|6471|17208|-6466|-17103|6378|17125|-6575|-17144|6647|17208|-6494|-17128|
6356|17185|-6687|-17187|6471|17167|-6481|-17231|6568|17196|-6479|-17045|6475|17251|
-6551|-17122|6559|17204|-6442|-17100|6584|17196|-6505|-17130|6414|17160|-6473|-17162|
6612|17301|-6482|-17170|6423|17185|-6486|-17209|6505|17232|-6558|-17230|6396|17264|
-6564|-17297|6547|17183|-6444|-17218|6628|17238|-6492|-17189|6489|17244|-6383|-17221|
6437|17232|-6438|-17285|6460|17137|-6468|-17166|6458|17129|-6461|-17318|6540|17187|
-6388|-17137|6467|17180|-6518|-17239|6506|17253|-6591|-17210|6590|17240|-6550|-17244|
6451|17101|-6433|-17192|6460|17111|-6524|-17226|6603|17169|-6495|-17133|6541|17185|
-6630|-17113|6537|17170|-6507|-17252|6448|17108|-6472|-17165|6512|17242|-6470|-17189|
6449|17231|-6431|-17159|6575|17168|-6559|-17122|6467|17210|-6513|-17195|6485|17164|
-6606|-17084|6513|17083|-6555|-17262|6458|17046|-6468|-17100|6487|17240|-6466|-17269|
6573|17097|-6535|-17217|6575|17203|-6509|-17243|6507|17199|-6458|-17114|6545|17197|
-6510|-17102|6513|17195|-6396|-17104|6535|17190|-6539|-17133|6475|17252|-6547|-17190|
6525|17205|-6488|-17174|6436|17131|-6510|-17090|6494|17142|-6540|-17194|6571|17163|
-6469|-17185|6481|17141|-6510|-17238|6533|17093|-6435|-17152|6535|17284|-6466|-17296|
6505|17222|-6541|-17262|6527|17226|-6526|-17210|6472|17163|-6505|-17133|6407|17176|
-6407|-17177|6510|17245|-6560|-17267|6404|17111|-6487|-17146|6477|17156|-6478|-17160|
6516|17085|-6533|-17344|6516|17146|-6540|-17108|6579|17224|-6485|-17186|6467|17193|
-6390|-17247|6463|17206|-6449|-17147|6445|17188|-6517|-17268|6506|17168|-6448|-17171|
6456|17201|-6522|-17233|6473|17258|-6526|-17296|6456|17243|-6376|-17258|6481|17177|
-6584|-17173|6498|17212|-6371|-17212|6548|17245|-6539|-17231|6592|17238|-6493|-17260|
6553|17227|-6373|-17110|6548|17212|-6498|-17228|6519|17210|-6463|-17133|6520|17164|
-6454|-17105|6453|17221|-6469|-17165|6531|17191|-6507|-17098|6602|17114|-6649|-17170|
6462|17166|-6594|-17175|6498|17165|-6449|-17054|6587|17265|-6525|-17158|6499|17264|
-6467|-17198|6534|17154|-6455|-17108|6480|17228|-6599|-17141|6553|17137|-6400|-17189|
6401|17116|-6450|-17212|6566|17106|-6507|-17139|6462|17236|-6522|-17176|6520|17326|
-6574|-17151|6578|17131|-6497|-17061|6563|17023|-6515|-17296|6519|17154|-6534|-17245|
6519|17169|-6554|-17209|6525|17146|-6437|-17293|6525|17173|-6410|-17234|6463|17118|
-6386|-17160|6438|17176|-6557|-17107|6526|17077|-6489|-17143|6502|17224|-6508|-17184|
6514|17155|-6481|-17186|6499|17156|-6561|-17182|6550|17055|-6533|-17117|6555|17154|
-6423|-17254|6455|17309|-6527|-17209|6405|17137|-6570|-17204|6394|17258|-6522|-17231|
6464|17239|-6412|-17220|6596|17290|-6423|-17179|6415|17235|-6525|-17185|
