{"settings":{"rows":65,"seed":18364758544493064720},"volume":"9223372036854775817","counters":["46578028786116617332944","-57636851858305494097978","-64314573212988348004384","-104952750407370494273760","33951232467662429748571","-3735465674926184246781","-7286463909115272716522","-8042780416137364549952","-89171560852311972486817","-95000731979604190407109","47315898549064999958599","66749543430718012349201","-41459057305662217230451","-39531372549959569249881","-2075258708292324562053","-29791491679040925879877","-21038511616065743616002","-45000832167814451356958","-123012112855532145017616","-64083988912066982287770","42694989158600757251302","-79320999516951068399602","-28085167852222792323691","-42427511369531968865390","996124179980315725924","21693371030682432750516","75124365240182148977094","110228519212451425640475","-9168031804633647121598","-34421624441542023356759","114508163837552041665214","77633122434206648004826","55746060590750265245205","29090515404239962905457","39042533832006266158665","41652748118436167481939","-13530686778065956060654","19073933372215676353394","5321885665265205500093","49612518186241839062349","45148406120404127597594","207774901874227534620341","2361183241434822575480","-15154000256552396660872","-162681835986044535605082","-13466123173807972846060","52563997238035367320676","-15089436652294413206934","26544864722068044771371","30068192840146569178462","-194207321608014159488010","-35445418737632903408138","354297390051702502963473","-93534215825744281570772","-76581658022005203533299","268132648483405187488993","-32558503290097357933907","15154000256552396563024","-27863806923338277535378","3560221606225943482917","-83240932632614351683632","-2278172893103130013705","-2711671378835304091998","33582297586188238711265","-32613843522318487277035"]}