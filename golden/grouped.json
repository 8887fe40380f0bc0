{"settings":{"rows":65,"seed":18364758544493064720},"groups":{"tools":{"settings":{"rows":65,"seed":18364758544493064720},"volume":"9223372036854775807","counters":["46578028786116617825350","-57636851858305494017943","-64314573212988351702211","-104952750407370493907853","33951232467662429745567","-3735465674926184201835","-7286463909115272887530","-8042780416137364503704","-89171560852311972502076","-95000731979604190812100","47315898549064999889910","66749543430718012515259","-41459057305662217252465","-39531372549959569108802","-2075258708292324556575","-29791491679040925856610","-21038511616065743615767","-45000832167814451162353","-123012112855532144937959","-64083988912066982307036","42694989158600757210603","-79320999516951071940200","-28085167852222792332315","-42427511369531968712200","996124179980315787156","21693371030682432698064","75124365240182148948015","110228519212451425669457","-9168031804633647152158","-34421624441542023311724","114508163837552041643905","77633122434206647967519","55746060590750264977508","29090515404239962895278","39042533832006265991031","41652748118436167544412","-13530686778065956108869","19073933372215676368876","5321885665265205640639","49612518186241839065853","45148406120404127575265","207774901874227534604289","2361183241434822606592","-15154000256552396650901","-162681835986044535683866","-13466123173807972678220","52563997238035367324093","-15089436652294413220252","26544864722068044772546","30068192840146569130820","-194207321608014159392192","-35445418737632903426301","354297390051702503074291","-93534215825744281458787","-76581658022005203525521","268132648483405187485297","-32558503290097358598710","15154000256552396650901","-27863806923338277712947","3560221606225943461502","-83240932632614351658175","-2278172893103129624329","-2711671378835304087258","33582297586188238713287","-32613843522318487253552"]},"paint":{"settings":{"rows":65,"seed":18364758544493064720},"volume":"7","counters":["-421750","-73570","5943","20013","4648","-23919","164864","-35574","17290","126546","44254","-165620","9849","-139930","-6846","-25844","7448","-200158","-54796","23625","29449","3525823","10346","-141589","-57785","-7287","38199","-28259","-26089","-7007","26250","-19978","272860","5712","158382","-51205","-21490","-11249","-121352","-189","47628","-17437","-28868","-4130","68257","-69146","-1155","1246","2128","45164","-97888","4060","-87808","23996","15883","5418","638589","-73906","8330","19684","-15428","-159075","3864","11865","-16289"]},"":{"settings":{"rows":65,"seed":18364758544493064720},"volume":"3","counters":["-70656","-6465","3691884","-385920","-1644","-21027","6144","-10674","-2031","278445","24435","-438","12165","-1149","1368","2577","-7683","5553","-24861","-4359","11250","14775","-1722","-11601","-3447","59739","-9120","-723","56649","-38028","-4941","57285","-5163","4467","9252","-11268","69705","-4233","-19194","-3315","-25299","33489","-2244","-5841","10527","-98694","-2262","12072","-3303","2478","2070","14103","-23010","-135981","-23661","-1722","26214","-13971","169239","1731","-10029","-230301","-8604","-13887","-7194"]}}}