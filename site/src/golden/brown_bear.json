{"parts":[{"id":0,"name":"Tail","kind":"filled","colour":"fur","is_mirrored":false,"front":{"points":[{"x":235,"y":3280},{"x":233,"y":3301},{"x":228,"y":3322},{"x":220,"y":3343},{"x":211,"y":3362},{"x":200,"y":3380},{"x":188,"y":3398},{"x":173,"y":3414},{"x":158,"y":3429},{"x":141,"y":3442},{"x":122,"y":3453},{"x":103,"y":3463},{"x":83,"y":3472},{"x":63,"y":3478},{"x":42,"y":3483},{"x":21,"y":3487},{"x":-1,"y":3488},{"x":-22,"y":3487},{"x":-43,"y":3483},{"x":-64,"y":3480},{"x":-85,"y":3474},{"x":-106,"y":3467},{"x":-125,"y":3458},{"x":-144,"y":3448},{"x":-162,"y":3436},{"x":-177,"y":3420},{"x":-189,"y":3403},{"x":-200,"y":3384},{"x":-209,"y":3364},{"x":-215,"y":3344},{"x":-221,"y":3323},{"x":-224,"y":3302},{"x":-225,"y":3280},{"x":-224,"y":3259},{"x":-220,"y":3238},{"x":-214,"y":3217},{"x":-207,"y":3197},{"x":-198,"y":3177},{"x":-187,"y":3158},{"x":-175,"y":3141},{"x":-160,"y":3126},{"x":-143,"y":3112},{"x":-124,"y":3101},{"x":-105,"y":3093},{"x":-85,"y":3084},{"x":-64,"y":3078},{"x":-43,"y":3073},{"x":-22,"y":3069},{"x":-1,"y":3068},{"x":21,"y":3070},{"x":42,"y":3074},{"x":62,"y":3080},{"x":82,"y":3087},{"x":102,"y":3096},{"x":121,"y":3107},{"x":139,"y":3119},{"x":156,"y":3132},{"x":171,"y":3147},{"x":185,"y":3163},{"x":198,"y":3181},{"x":209,"y":3199},{"x":220,"y":3218},{"x":228,"y":3238},{"x":233,"y":3259}]},"side":{"points":[{"x":-755,"y":3280},{"x":-757,"y":3301},{"x":-762,"y":3321},{"x":-769,"y":3341},{"x":-777,"y":3360},{"x":-788,"y":3379},{"x":-799,"y":3396},{"x":-812,"y":3413},{"x":-827,"y":3428},{"x":-843,"y":3441},{"x":-861,"y":3453},{"x":-880,"y":3462},{"x":-899,"y":3471},{"x":-918,"y":3478},{"x":-939,"y":3483},{"x":-960,"y":3487},{"x":-980,"y":3488},{"x":-1001,"y":3487},{"x":-1022,"y":3483},{"x":-1043,"y":3479},{"x":-1063,"y":3473},{"x":-1083,"y":3466},{"x":-1102,"y":3457},{"x":-1120,"y":3447},{"x":-1137,"y":3434},{"x":-1151,"y":3419},{"x":-1162,"y":3401},{"x":-1172,"y":3383},{"x":-1180,"y":3363},{"x":-1186,"y":3343},{"x":-1191,"y":3323},{"x":-1194,"y":3302},{"x":-1195,"y":3281},{"x":-1194,"y":3260},{"x":-1190,"y":3239},{"x":-1185,"y":3219},{"x":-1178,"y":3199},{"x":-1170,"y":3179},{"x":-1161,"y":3161},{"x":-1149,"y":3143},{"x":-1135,"y":3128},{"x":-1118,"y":3115},{"x":-1101,"y":3103},{"x":-1082,"y":3094},{"x":-1063,"y":3085},{"x":-1043,"y":3078},{"x":-1023,"y":3073},{"x":-1002,"y":3069},{"x":-981,"y":3068},{"x":-960,"y":3070},{"x":-939,"y":3074},{"x":-919,"y":3080},{"x":-900,"y":3088},{"x":-881,"y":3097},{"x":-863,"y":3108},{"x":-846,"y":3120},{"x":-830,"y":3133},{"x":-815,"y":3149},{"x":-802,"y":3165},{"x":-790,"y":3182},{"x":-779,"y":3200},{"x":-770,"y":3219},{"x":-762,"y":3239},{"x":-757,"y":3259}]}},{"id":1,"name":"Body","kind":"filled","colour":"fur","is_mirrored":false,"front":{"points":[{"x":0,"y":1760},{"x":103,"y":1763},{"x":207,"y":1770},{"x":309,"y":1785},{"x":409,"y":1809},{"x":506,"y":1845},{"x":595,"y":1897},{"x":671,"y":1968},{"x":730,"y":2052},{"x":782,"y":2142},{"x":824,"y":2236},{"x":863,"y":2332},{"x":899,"y":2429},{"x":933,"y":2526},{"x":966,"y":2624},{"x":995,"y":2723},{"x":1019,"y":2824},{"x":1034,"y":2926},{"x":1036,"y":3030},{"x":1022,"y":3132},{"x":995,"y":3232},{"x":958,"y":3328},{"x":911,"y":3420},{"x":855,"y":3507},{"x":787,"y":3585},{"x":706,"y":3649},{"x":614,"y":3696},{"x":516,"y":3730},{"x":416,"y":3754},{"x":314,"y":3771},{"x":211,"y":3782},{"x":108,"y":3788},{"x":4,"y":3790},{"x":-99,"y":3787},{"x":-202,"y":3781},{"x":-305,"y":3770},{"x":-407,"y":3753},{"x":-508,"y":3730},{"x":-606,"y":3697},{"x":-698,"y":3651},{"x":-780,"y":3588},{"x":-850,"y":3512},{"x":-910,"y":3428},{"x":-958,"y":3337},{"x":-998,"y":3241},{"x":-1025,"y":3142},{"x":-1039,"y":3039},{"x":-1036,"y":2936},{"x":-1022,"y":2834},{"x":-1001,"y":2732},{"x":-973,"y":2633},{"x":-942,"y":2534},{"x":-908,"y":2437},{"x":-870,"y":2340},{"x":-828,"y":2246},{"x":-781,"y":2153},{"x":-729,"y":2064},{"x":-665,"y":1983},{"x":-591,"y":1911},{"x":-503,"y":1857},{"x":-408,"y":1818},{"x":-308,"y":1790},{"x":-206,"y":1773},{"x":-103,"y":1763}]},"side":{"points":[{"x":-80,"y":1760},{"x":17,"y":1764},{"x":112,"y":1779},{"x":206,"y":1802},{"x":298,"y":1834},{"x":386,"y":1874},{"x":467,"y":1926},{"x":542,"y":1988},{"x":608,"y":2058},{"x":668,"y":2134},{"x":721,"y":2215},{"x":770,"y":2299},{"x":813,"y":2385},{"x":851,"y":2474},{"x":884,"y":2565},{"x":910,"y":2658},{"x":928,"y":2753},{"x":937,"y":2850},{"x":934,"y":2946},{"x":918,"y":3042},{"x":895,"y":3136},{"x":864,"y":3228},{"x":827,"y":3317},{"x":783,"y":3403},{"x":729,"y":3483},{"x":666,"y":3556},{"x":590,"y":3617},{"x":506,"y":3665},{"x":417,"y":3702},{"x":325,"y":3733},{"x":231,"y":3756},{"x":136,"y":3775},{"x":40,"y":3786},{"x":-56,"y":3790},{"x":-153,"y":3787},{"x":-249,"y":3776},{"x":-344,"y":3758},{"x":-438,"y":3733},{"x":-528,"y":3699},{"x":-615,"y":3655},{"x":-693,"y":3598},{"x":-758,"y":3527},{"x":-809,"y":3445},{"x":-849,"y":3357},{"x":-880,"y":3265},{"x":-902,"y":3171},{"x":-918,"y":3075},{"x":-924,"y":2979},{"x":-921,"y":2882},{"x":-910,"y":2786},{"x":-892,"y":2691},{"x":-870,"y":2597},{"x":-846,"y":2503},{"x":-817,"y":2410},{"x":-785,"y":2319},{"x":-750,"y":2229},{"x":-708,"y":2142},{"x":-660,"y":2058},{"x":-601,"y":1981},{"x":-530,"y":1915},{"x":-450,"y":1862},{"x":-362,"y":1820},{"x":-271,"y":1788},{"x":-176,"y":1768}]}},{"id":2,"name":"Belly","kind":"filled","colour":"cream","is_mirrored":false,"front":{"points":[{"x":0,"y":2220},{"x":60,"y":2224},{"x":119,"y":2233},{"x":177,"y":2246},{"x":234,"y":2264},{"x":290,"y":2287},{"x":342,"y":2316},{"x":390,"y":2352},{"x":432,"y":2394},{"x":467,"y":2443},{"x":497,"y":2495},{"x":522,"y":2549},{"x":543,"y":2605},{"x":560,"y":2662},{"x":575,"y":2721},{"x":584,"y":2780},{"x":589,"y":2839},{"x":588,"y":2899},{"x":581,"y":2959},{"x":569,"y":3017},{"x":553,"y":3075},{"x":532,"y":3131},{"x":508,"y":3186},{"x":478,"y":3238},{"x":442,"y":3286},{"x":400,"y":3327},{"x":350,"y":3360},{"x":296,"y":3387},{"x":239,"y":3406},{"x":181,"y":3420},{"x":122,"y":3431},{"x":63,"y":3437},{"x":3,"y":3440},{"x":-57,"y":3438},{"x":-117,"y":3432},{"x":-176,"y":3422},{"x":-233,"y":3406},{"x":-290,"y":3388},{"x":-345,"y":3363},{"x":-395,"y":3330},{"x":-439,"y":3290},{"x":-476,"y":3243},{"x":-506,"y":3191},{"x":-532,"y":3137},{"x":-552,"y":3081},{"x":-568,"y":3023},{"x":-581,"y":2964},{"x":-588,"y":2905},{"x":-590,"y":2845},{"x":-584,"y":2786},{"x":-574,"y":2727},{"x":-560,"y":2668},{"x":-541,"y":2612},{"x":-518,"y":2556},{"x":-492,"y":2502},{"x":-463,"y":2450},{"x":-428,"y":2401},{"x":-387,"y":2358},{"x":-340,"y":2321},{"x":-288,"y":2291},{"x":-234,"y":2266},{"x":-177,"y":2247},{"x":-119,"y":2232},{"x":-60,"y":2223}]},"side":{"points":[{"x":660,"y":2220},{"x":699,"y":2235},{"x":730,"y":2264},{"x":757,"y":2297},{"x":780,"y":2333},{"x":801,"y":2369},{"x":820,"y":2407},{"x":837,"y":2446},{"x":852,"y":2486},{"x":865,"y":2526},{"x":878,"y":2566},{"x":889,"y":2607},{"x":900,"y":2648},{"x":910,"y":2689},{"x":919,"y":2731},{"x":928,"y":2773},{"x":934,"y":2814},{"x":939,"y":2857},{"x":941,"y":2899},{"x":939,"y":2941},{"x":935,"y":2984},{"x":930,"y":3026},{"x":921,"y":3067},{"x":911,"y":3108},{"x":899,"y":3149},{"x":885,"y":3189},{"x":870,"y":3229},{"x":855,"y":3268},{"x":836,"y":3306},{"x":818,"y":3345},{"x":795,"y":3380},{"x":769,"y":3414},{"x":735,"y":3438},{"x":695,"y":3430},{"x":664,"y":3402},{"x":638,"y":3368},{"x":615,"y":3333},{"x":594,"y":3296},{"x":575,"y":3258},{"x":558,"y":3219},{"x":543,"y":3179},{"x":529,"y":3139},{"x":519,"y":3098},{"x":509,"y":3057},{"x":499,"y":3016},{"x":494,"y":2974},{"x":488,"y":2932},{"x":483,"y":2889},{"x":481,"y":2847},{"x":480,"y":2805},{"x":480,"y":2762},{"x":482,"y":2720},{"x":486,"y":2678},{"x":491,"y":2636},{"x":495,"y":2593},{"x":502,"y":2552},{"x":511,"y":2510},{"x":520,"y":2469},{"x":531,"y":2428},{"x":544,"y":2388},{"x":559,"y":2348},{"x":576,"y":2309},{"x":597,"y":2272},{"x":624,"y":2239}]}},{"id":3,"name":"Leg","kind":"filled","colour":"fur","is_mirrored":true,"front":{"points":[{"x":600,"y":3390},{"x":639,"y":3378},{"x":678,"y":3370},{"x":718,"y":3364},{"x":758,"y":3363},{"x":799,"y":3364},{"x":839,"y":3368},{"x":879,"y":3375},{"x":917,"y":3387},{"x":953,"y":3406},{"x":984,"y":3431},{"x":1009,"y":3463},{"x":1031,"y":3497},{"x":1049,"y":3533},{"x":1064,"y":3571},{"x":1076,"y":3609},{"x":1086,"y":3648},{"x":1094,"y":3688},{"x":1099,"y":3728},{"x":1100,"y":3768},{"x":1097,"y":3809},{"x":1090,"y":3848},{"x":1081,"y":3888},{"x":1071,"y":3927},{"x":1057,"y":3965},{"x":1041,"y":4002},{"x":1022,"y":4038},{"x":1000,"y":4072},{"x":976,"y":4104},{"x":946,"y":4131},{"x":914,"y":4156},{"x":878,"y":4174},{"x":841,"y":4190},{"x":803,"y":4203},{"x":764,"y":4212},{"x":724,"y":4219},{"x":684,"y":4223},{"x":643,"y":4223},{"x":603,"y":4217},{"x":565,"y":4204},{"x":529,"y":4187},{"x":494,"y":4165},{"x":462,"y":4141},{"x":433,"y":4113},{"x":407,"y":4082},{"x":384,"y":4049},{"x":367,"y":4012},{"x":355,"y":3974},{"x":347,"y":3934},{"x":343,"y":3894},{"x":341,"y":3854},{"x":341,"y":3813},{"x":343,"y":3773},{"x":349,"y":3733},{"x":356,"y":3693},{"x":365,"y":3654},{"x":380,"y":3616},{"x":397,"y":3580},{"x":419,"y":3546},{"x":442,"y":3513},{"x":469,"y":3483},{"x":498,"y":3455},{"x":530,"y":3429},{"x":564,"y":3408}]},"side":{"points":[{"x":-140,"y":3400},{"x":-97,"y":3377},{"x":-49,"y":3364},{"x":-1,"y":3358},{"x":49,"y":3355},{"x":98,"y":3355},{"x":147,"y":3357},{"x":196,"y":3358},{"x":245,"y":3360},{"x":295,"y":3360},{"x":344,"y":3359},{"x":393,"y":3360},{"x":442,"y":3362},{"x":491,"y":3369},{"x":538,"y":3382},{"x":583,"y":3402},{"x":624,"y":3429},{"x":664,"y":3458},{"x":700,"y":3492},{"x":733,"y":3528},{"x":761,"y":3568},{"x":784,"y":3612},{"x":800,"y":3658},{"x":807,"y":3707},{"x":810,"y":3756},{"x":810,"y":3805},{"x":805,"y":3854},{"x":798,"y":3903},{"x":789,"y":3951},{"x":776,"y":3999},{"x":758,"y":4045},{"x":734,"y":4088},{"x":703,"y":4125},{"x":665,"y":4157},{"x":623,"y":4182},{"x":577,"y":4199},{"x":529,"y":4211},{"x":480,"y":4218},{"x":431,"y":4220},{"x":382,"y":4216},{"x":333,"y":4209},{"x":285,"y":4199},{"x":238,"y":4187},{"x":190,"y":4173},{"x":144,"y":4158},{"x":98,"y":4140},{"x":53,"y":4120},{"x":9,"y":4097},{"x":-33,"y":4071},{"x":-72,"y":4041},{"x":-108,"y":4009},{"x":-143,"y":3973},{"x":-174,"y":3935},{"x":-203,"y":3895},{"x":-227,"y":3853},{"x":-246,"y":3807},{"x":-260,"y":3760},{"x":-263,"y":3711},{"x":-261,"y":3662},{"x":-253,"y":3614},{"x":-240,"y":3566},{"x":-224,"y":3520},{"x":-202,"y":3476},{"x":-174,"y":3435}]}},{"id":4,"name":"Foot pad","kind":"filled","colour":"rose","is_mirrored":true,"front":{"points":[{"x":913,"y":3917},{"x":904,"y":3935},{"x":894,"y":3952},{"x":882,"y":3969},{"x":870,"y":3984},{"x":855,"y":3998},{"x":840,"y":4011},{"x":824,"y":4024},{"x":808,"y":4035},{"x":790,"y":4044},{"x":771,"y":4051},{"x":752,"y":4057},{"x":732,"y":4062},{"x":712,"y":4063},{"x":692,"y":4064},{"x":672,"y":4062},{"x":653,"y":4058},{"x":634,"y":4050},{"x":618,"y":4039},{"x":602,"y":4026},{"x":587,"y":4012},{"x":574,"y":3997},{"x":562,"y":3981},{"x":553,"y":3963},{"x":546,"y":3944},{"x":542,"y":3925},{"x":539,"y":3905},{"x":539,"y":3885},{"x":540,"y":3865},{"x":543,"y":3845},{"x":546,"y":3825},{"x":551,"y":3806},{"x":556,"y":3786},{"x":564,"y":3768},{"x":573,"y":3750},{"x":582,"y":3732},{"x":594,"y":3715},{"x":606,"y":3699},{"x":618,"y":3684},{"x":633,"y":3670},{"x":649,"y":3658},{"x":666,"y":3648},{"x":686,"y":3641},{"x":705,"y":3638},{"x":725,"y":3634},{"x":745,"y":3634},{"x":765,"y":3636},{"x":785,"y":3638},{"x":804,"y":3644},{"x":822,"y":3653},{"x":839,"y":3663},{"x":854,"y":3677},{"x":869,"y":3691},{"x":881,"y":3706},{"x":893,"y":3723},{"x":903,"y":3740},{"x":910,"y":3759},{"x":916,"y":3778},{"x":920,"y":3798},{"x":922,"y":3818},{"x":923,"y":3838},{"x":923,"y":3858},{"x":922,"y":3878},{"x":918,"y":3898}]},"side":{"points":[{"x":761,"y":3850},{"x":759,"y":3866},{"x":756,"y":3881},{"x":754,"y":3897},{"x":750,"y":3912},{"x":745,"y":3928},{"x":741,"y":3943},{"x":736,"y":3958},{"x":730,"y":3973},{"x":724,"y":3987},{"x":717,"y":4002},{"x":708,"y":4015},{"x":699,"y":4027},{"x":687,"y":4038},{"x":674,"y":4047},{"x":659,"y":4054},{"x":644,"y":4055},{"x":629,"y":4049},{"x":617,"y":4040},{"x":606,"y":4028},{"x":597,"y":4015},{"x":591,"y":4000},{"x":586,"y":3985},{"x":584,"y":3970},{"x":582,"y":3954},{"x":580,"y":3938},{"x":579,"y":3922},{"x":579,"y":3906},{"x":579,"y":3890},{"x":580,"y":3875},{"x":580,"y":3859},{"x":582,"y":3843},{"x":583,"y":3827},{"x":585,"y":3811},{"x":587,"y":3796},{"x":590,"y":3780},{"x":594,"y":3765},{"x":598,"y":3749},{"x":602,"y":3734},{"x":607,"y":3719},{"x":613,"y":3704},{"x":619,"y":3690},{"x":625,"y":3675},{"x":633,"y":3662},{"x":643,"y":3649},{"x":654,"y":3637},{"x":666,"y":3627},{"x":679,"y":3619},{"x":695,"y":3617},{"x":708,"y":3626},{"x":719,"y":3636},{"x":728,"y":3649},{"x":735,"y":3663},{"x":742,"y":3678},{"x":747,"y":3693},{"x":752,"y":3708},{"x":755,"y":3724},{"x":757,"y":3739},{"x":760,"y":3755},{"x":761,"y":3771},{"x":761,"y":3787},{"x":762,"y":3802},{"x":762,"y":3818},{"x":761,"y":3834}]}},{"id":5,"name":"Arm","kind":"filled","colour":"fur","is_mirrored":true,"front":{"points":[{"x":800,"y":2040},{"x":842,"y":2043},{"x":883,"y":2054},{"x":923,"y":2068},{"x":962,"y":2084},{"x":1000,"y":2102},{"x":1037,"y":2122},{"x":1073,"y":2145},{"x":1107,"y":2170},{"x":1140,"y":2197},{"x":1170,"y":2225},{"x":1199,"y":2256},{"x":1229,"y":2287},{"x":1256,"y":2319},{"x":1283,"y":2351},{"x":1309,"y":2385},{"x":1334,"y":2419},{"x":1358,"y":2453},{"x":1381,"y":2489},{"x":1402,"y":2526},{"x":1422,"y":2563},{"x":1440,"y":2601},{"x":1456,"y":2640},{"x":1470,"y":2680},{"x":1482,"y":2721},{"x":1491,"y":2762},{"x":1496,"y":2804},{"x":1496,"y":2846},{"x":1487,"y":2887},{"x":1466,"y":2923},{"x":1438,"y":2955},{"x":1404,"y":2980},{"x":1367,"y":3000},{"x":1327,"y":3015},{"x":1286,"y":3021},{"x":1244,"y":3016},{"x":1206,"y":2999},{"x":1171,"y":2975},{"x":1139,"y":2948},{"x":1108,"y":2919},{"x":1079,"y":2888},{"x":1050,"y":2857},{"x":1022,"y":2825},{"x":994,"y":2794},{"x":968,"y":2761},{"x":943,"y":2727},{"x":918,"y":2693},{"x":895,"y":2657},{"x":872,"y":2622},{"x":850,"y":2586},{"x":829,"y":2549},{"x":807,"y":2513},{"x":788,"y":2475},{"x":769,"y":2437},{"x":750,"y":2400},{"x":732,"y":2361},{"x":716,"y":2322},{"x":703,"y":2282},{"x":693,"y":2241},{"x":690,"y":2199},{"x":696,"y":2157},{"x":708,"y":2117},{"x":730,"y":2081},{"x":760,"y":2052}]},"side":{"points":[{"x":20,"y":2040},{"x":60,"y":2047},{"x":97,"y":2061},{"x":133,"y":2080},{"x":166,"y":2102},{"x":198,"y":2128},{"x":226,"y":2156},{"x":251,"y":2188},{"x":272,"y":2222},{"x":290,"y":2258},{"x":303,"y":2296},{"x":314,"y":2335},{"x":325,"y":2374},{"x":333,"y":2413},{"x":341,"y":2453},{"x":349,"y":2492},{"x":354,"y":2532},{"x":362,"y":2572},{"x":370,"y":2611},{"x":378,"y":2651},{"x":384,"y":2690},{"x":390,"y":2730},{"x":394,"y":2770},{"x":394,"y":2811},{"x":389,"y":2850},{"x":375,"y":2888},{"x":353,"y":2922},{"x":325,"y":2950},{"x":293,"y":2975},{"x":259,"y":2997},{"x":223,"y":3013},{"x":184,"y":3026},{"x":144,"y":3030},{"x":105,"y":3024},{"x":66,"y":3012},{"x":30,"y":2995},{"x":-4,"y":2974},{"x":-37,"y":2950},{"x":-67,"y":2924},{"x":-94,"y":2894},{"x":-119,"y":2862},{"x":-139,"y":2827},{"x":-154,"y":2790},{"x":-169,"y":2752},{"x":-180,"y":2713},{"x":-190,"y":2674},{"x":-197,"y":2635},{"x":-204,"y":2595},{"x":-211,"y":2555},{"x":-216,"y":2515},{"x":-220,"y":2475},{"x":-224,"y":2435},{"x":-226,"y":2395},{"x":-226,"y":2355},{"x":-224,"y":2315},{"x":-220,"y":2275},{"x":-211,"y":2235},{"x":-198,"y":2197},{"x":-179,"y":2162},{"x":-153,"y":2131},{"x":-125,"y":2102},{"x":-93,"y":2078},{"x":-58,"y":2058},{"x":-20,"y":2045}]}},{"id":6,"name":"Ear","kind":"filled","colour":"fur","is_mirrored":true,"front":{"points":[{"x":1055,"y":840},{"x":1053,"y":866},{"x":1047,"y":891},{"x":1038,"y":915},{"x":1028,"y":939},{"x":1016,"y":962},{"x":1003,"y":984},{"x":987,"y":1005},{"x":970,"y":1025},{"x":951,"y":1043},{"x":931,"y":1059},{"x":909,"y":1073},{"x":887,"y":1087},{"x":864,"y":1098},{"x":840,"y":1106},{"x":815,"y":1113},{"x":789,"y":1115},{"x":763,"y":1113},{"x":738,"y":1107},{"x":713,"y":1099},{"x":689,"y":1088},{"x":666,"y":1077},{"x":644,"y":1064},{"x":624,"y":1048},{"x":605,"y":1030},{"x":589,"y":1009},{"x":574,"y":988},{"x":563,"y":964},{"x":553,"y":940},{"x":546,"y":916},{"x":540,"y":890},{"x":536,"y":865},{"x":535,"y":839},{"x":536,"y":813},{"x":540,"y":787},{"x":545,"y":762},{"x":553,"y":737},{"x":561,"y":713},{"x":572,"y":689},{"x":585,"y":667},{"x":600,"y":646},{"x":620,"y":629},{"x":641,"y":614},{"x":665,"y":603},{"x":688,"y":592},{"x":713,"y":585},{"x":738,"y":580},{"x":764,"y":576},{"x":790,"y":575},{"x":816,"y":577},{"x":841,"y":581},{"x":866,"y":588},{"x":891,"y":597},{"x":914,"y":607},{"x":937,"y":620},{"x":958,"y":635},{"x":977,"y":652},{"x":994,"y":672},{"x":1009,"y":693},{"x":1021,"y":716},{"x":1032,"y":740},{"x":1041,"y":764},{"x":1048,"y":789},{"x":1053,"y":814}]},"side":{"points":[{"x":-70,"y":793},{"x":-68,"y":816},{"x":-67,"y":838},{"x":-68,"y":861},{"x":-70,"y":883},{"x":-74,"y":906},{"x":-78,"y":928},{"x":-83,"y":950},{"x":-90,"y":972},{"x":-99,"y":992},{"x":-111,"y":1011},{"x":-126,"y":1029},{"x":-142,"y":1044},{"x":-161,"y":1057},{"x":-181,"y":1068},{"x":-202,"y":1077},{"x":-224,"y":1081},{"x":-247,"y":1082},{"x":-269,"y":1080},{"x":-292,"y":1075},{"x":-313,"y":1068},{"x":-334,"y":1059},{"x":-353,"y":1046},{"x":-369,"y":1031},{"x":-383,"y":1013},{"x":-396,"y":995},{"x":-407,"y":975},{"x":-417,"y":954},{"x":-425,"y":933},{"x":-432,"y":912},{"x":-438,"y":890},{"x":-443,"y":868},{"x":-447,"y":845},{"x":-449,"y":823},{"x":-449,"y":800},{"x":-448,"y":778},{"x":-446,"y":755},{"x":-442,"y":733},{"x":-438,"y":710},{"x":-432,"y":689},{"x":-425,"y":667},{"x":-415,"y":646},{"x":-403,"y":627},{"x":-390,"y":608},{"x":-375,"y":591},{"x":-358,"y":577},{"x":-340,"y":563},{"x":-320,"y":552},{"x":-299,"y":546},{"x":-276,"y":546},{"x":-254,"y":552},{"x":-233,"y":560},{"x":-213,"y":571},{"x":-194,"y":583},{"x":-176,"y":597},{"x":-160,"y":613},{"x":-145,"y":630},{"x":-131,"y":648},{"x":-118,"y":667},{"x":-107,"y":687},{"x":-97,"y":707},{"x":-89,"y":728},{"x":-80,"y":749},{"x":-74,"y":771}]}},{"id":7,"name":"Inner ear","kind":"filled","colour":"rose","is_mirrored":true,"front":{"points":[{"x":943,"y":830},{"x":942,"y":843},{"x":940,"y":856},{"x":936,"y":869},{"x":931,"y":881},{"x":925,"y":893},{"x":918,"y":904},{"x":911,"y":915},{"x":903,"y":926},{"x":894,"y":935},{"x":883,"y":943},{"x":872,"y":951},{"x":861,"y":957},{"x":848,"y":961},{"x":836,"y":965},{"x":823,"y":968},{"x":810,"y":969},{"x":796,"y":968},{"x":783,"y":966},{"x":771,"y":962},{"x":758,"y":958},{"x":746,"y":953},{"x":734,"y":946},{"x":724,"y":938},{"x":714,"y":929},{"x":707,"y":919},{"x":700,"y":907},{"x":696,"y":895},{"x":691,"y":882},{"x":688,"y":869},{"x":685,"y":857},{"x":684,"y":843},{"x":683,"y":830},{"x":683,"y":817},{"x":686,"y":804},{"x":688,"y":791},{"x":692,"y":778},{"x":697,"y":766},{"x":702,"y":754},{"x":708,"y":742},{"x":715,"y":732},{"x":725,"y":722},{"x":735,"y":714},{"x":747,"y":707},{"x":758,"y":701},{"x":771,"y":697},{"x":784,"y":693},{"x":796,"y":690},{"x":810,"y":689},{"x":823,"y":690},{"x":835,"y":693},{"x":848,"y":698},{"x":860,"y":704},{"x":871,"y":710},{"x":882,"y":717},{"x":892,"y":726},{"x":902,"y":735},{"x":911,"y":745},{"x":917,"y":756},{"x":924,"y":767},{"x":930,"y":779},{"x":935,"y":791},{"x":940,"y":804},{"x":942,"y":817}]},"side":{"points":[{"x":-120,"y":809},{"x":-120,"y":820},{"x":-118,"y":831},{"x":-117,"y":842},{"x":-119,"y":853},{"x":-119,"y":864},{"x":-120,"y":875},{"x":-122,"y":886},{"x":-125,"y":896},{"x":-127,"y":907},{"x":-132,"y":917},{"x":-138,"y":926},{"x":-145,"y":934},{"x":-153,"y":942},{"x":-162,"y":949},{"x":-172,"y":953},{"x":-182,"y":955},{"x":-193,"y":955},{"x":-204,"y":953},{"x":-214,"y":949},{"x":-224,"y":944},{"x":-233,"y":938},{"x":-241,"y":931},{"x":-246,"y":922},{"x":-253,"y":913},{"x":-257,"y":903},{"x":-263,"y":893},{"x":-266,"y":883},{"x":-269,"y":872},{"x":-273,"y":862},{"x":-275,"y":851},{"x":-279,"y":841},{"x":-279,"y":830},{"x":-279,"y":818},{"x":-281,"y":808},{"x":-280,"y":797},{"x":-280,"y":786},{"x":-278,"y":775},{"x":-277,"y":764},{"x":-275,"y":753},{"x":-272,"y":742},{"x":-269,"y":732},{"x":-265,"y":722},{"x":-260,"y":712},{"x":-254,"y":703},{"x":-247,"y":695},{"x":-238,"y":687},{"x":-230,"y":680},{"x":-219,"y":678},{"x":-208,"y":679},{"x":-198,"y":683},{"x":-189,"y":689},{"x":-180,"y":695},{"x":-172,"y":703},{"x":-163,"y":709},{"x":-158,"y":719},{"x":-151,"y":727},{"x":-146,"y":737},{"x":-141,"y":747},{"x":-136,"y":757},{"x":-131,"y":767},{"x":-128,"y":777},{"x":-124,"y":787},{"x":-121,"y":798}]}},{"id":8,"name":"Head","kind":"filled","colour":"fur","is_mirrored":false,"front":{"points":[{"x":0,"y":680},{"x":82,"y":682},{"x":163,"y":687},{"x":244,"y":697},{"x":324,"y":711},{"x":403,"y":732},{"x":480,"y":760},{"x":551,"y":799},{"x":615,"y":849},{"x":671,"y":909},{"x":722,"y":973},{"x":766,"y":1041},{"x":806,"y":1113},{"x":842,"y":1186},{"x":874,"y":1261},{"x":901,"y":1338},{"x":921,"y":1417},{"x":928,"y":1498},{"x":920,"y":1579},{"x":894,"y":1656},{"x":857,"y":1729},{"x":813,"y":1797},{"x":760,"y":1860},{"x":700,"y":1915},{"x":634,"y":1962},{"x":561,"y":1998},{"x":484,"y":2026},{"x":405,"y":2047},{"x":325,"y":2064},{"x":245,"y":2076},{"x":163,"y":2083},{"x":82,"y":2088},{"x":0,"y":2090},{"x":-81,"y":2088},{"x":-163,"y":2083},{"x":-244,"y":2075},{"x":-325,"y":2064},{"x":-405,"y":2049},{"x":-484,"y":2029},{"x":-561,"y":2002},{"x":-634,"y":1966},{"x":-701,"y":1920},{"x":-762,"y":1866},{"x":-815,"y":1804},{"x":-861,"y":1737},{"x":-898,"y":1664},{"x":-923,"y":1586},{"x":-930,"y":1505},{"x":-924,"y":1424},{"x":-906,"y":1344},{"x":-880,"y":1267},{"x":-850,"y":1191},{"x":-813,"y":1119},{"x":-771,"y":1049},{"x":-723,"y":982},{"x":-671,"y":920},{"x":-612,"y":864},{"x":-548,"y":813},{"x":-477,"y":773},{"x":-402,"y":741},{"x":-323,"y":718},{"x":-244,"y":701},{"x":-163,"y":690},{"x":-82,"y":683}]},"side":{"points":[{"x":-20,"y":680},{"x":56,"y":683},{"x":131,"y":689},{"x":206,"y":700},{"x":280,"y":717},{"x":352,"y":739},{"x":421,"y":770},{"x":485,"y":811},{"x":542,"y":860},{"x":593,"y":917},{"x":639,"y":977},{"x":679,"y":1041},{"x":714,"y":1108},{"x":744,"y":1177},{"x":768,"y":1249},{"x":788,"y":1322},{"x":801,"y":1397},{"x":806,"y":1472},{"x":801,"y":1548},{"x":787,"y":1622},{"x":765,"y":1695},{"x":737,"y":1764},{"x":700,"y":1831},{"x":655,"y":1892},{"x":601,"y":1944},{"x":537,"y":1985},{"x":468,"y":2016},{"x":396,"y":2039},{"x":323,"y":2058},{"x":248,"y":2071},{"x":173,"y":2082},{"x":98,"y":2088},{"x":22,"y":2090},{"x":-53,"y":2087},{"x":-129,"y":2080},{"x":-203,"y":2067},{"x":-277,"y":2051},{"x":-350,"y":2030},{"x":-421,"y":2003},{"x":-489,"y":1970},{"x":-551,"y":1926},{"x":-607,"y":1876},{"x":-657,"y":1818},{"x":-700,"y":1756},{"x":-739,"y":1691},{"x":-771,"y":1623},{"x":-796,"y":1552},{"x":-813,"y":1478},{"x":-819,"y":1402},{"x":-817,"y":1327},{"x":-806,"y":1252},{"x":-788,"y":1178},{"x":-763,"y":1107},{"x":-728,"y":1040},{"x":-685,"y":978},{"x":-636,"y":920},{"x":-581,"y":867},{"x":-522,"y":821},{"x":-459,"y":779},{"x":-390,"y":747},{"x":-319,"y":722},{"x":-246,"y":702},{"x":-171,"y":690},{"x":-96,"y":683}]}},{"id":9,"name":"Cheek","kind":"filled","colour":"rose","is_mirrored":true,"front":{"points":[{"x":747,"y":1620},{"x":746,"y":1630},{"x":743,"y":1640},{"x":739,"y":1650},{"x":733,"y":1659},{"x":728,"y":1667},{"x":720,"y":1675},{"x":711,"y":1680},{"x":701,"y":1684},{"x":692,"y":1688},{"x":682,"y":1691},{"x":672,"y":1694},{"x":662,"y":1696},{"x":651,"y":1697},{"x":641,"y":1699},{"x":631,"y":1700},{"x":620,"y":1700},{"x":610,"y":1700},{"x":599,"y":1698},{"x":589,"y":1697},{"x":579,"y":1695},{"x":569,"y":1691},{"x":559,"y":1689},{"x":549,"y":1685},{"x":539,"y":1681},{"x":530,"y":1677},{"x":521,"y":1671},{"x":513,"y":1664},{"x":506,"y":1657},{"x":499,"y":1649},{"x":493,"y":1640},{"x":489,"y":1631},{"x":487,"y":1621},{"x":489,"y":1611},{"x":493,"y":1601},{"x":499,"y":1593},{"x":505,"y":1585},{"x":513,"y":1578},{"x":521,"y":1571},{"x":530,"y":1565},{"x":539,"y":1561},{"x":549,"y":1557},{"x":558,"y":1552},{"x":568,"y":1549},{"x":578,"y":1546},{"x":588,"y":1543},{"x":598,"y":1542},{"x":609,"y":1540},{"x":619,"y":1540},{"x":630,"y":1540},{"x":640,"y":1541},{"x":650,"y":1543},{"x":661,"y":1545},{"x":671,"y":1547},{"x":681,"y":1550},{"x":691,"y":1553},{"x":700,"y":1557},{"x":710,"y":1561},{"x":719,"y":1566},{"x":726,"y":1574},{"x":733,"y":1582},{"x":739,"y":1590},{"x":743,"y":1600},{"x":746,"y":1610}]},"side":{"points":[{"x":367,"y":1620},{"x":366,"y":1630},{"x":363,"y":1640},{"x":359,"y":1650},{"x":353,"y":1659},{"x":348,"y":1667},{"x":340,"y":1675},{"x":331,"y":1680},{"x":321,"y":1684},{"x":312,"y":1688},{"x":302,"y":1691},{"x":292,"y":1694},{"x":282,"y":1696},{"x":271,"y":1697},{"x":261,"y":1699},{"x":251,"y":1700},{"x":240,"y":1700},{"x":230,"y":1700},{"x":219,"y":1698},{"x":209,"y":1697},{"x":199,"y":1695},{"x":189,"y":1691},{"x":179,"y":1689},{"x":169,"y":1685},{"x":159,"y":1681},{"x":150,"y":1677},{"x":141,"y":1671},{"x":133,"y":1664},{"x":126,"y":1657},{"x":119,"y":1649},{"x":113,"y":1640},{"x":109,"y":1631},{"x":107,"y":1621},{"x":109,"y":1611},{"x":113,"y":1601},{"x":119,"y":1593},{"x":125,"y":1585},{"x":133,"y":1578},{"x":141,"y":1571},{"x":150,"y":1565},{"x":159,"y":1561},{"x":169,"y":1557},{"x":178,"y":1552},{"x":188,"y":1549},{"x":198,"y":1546},{"x":208,"y":1543},{"x":218,"y":1542},{"x":229,"y":1540},{"x":239,"y":1540},{"x":250,"y":1540},{"x":260,"y":1541},{"x":270,"y":1543},{"x":281,"y":1545},{"x":291,"y":1547},{"x":301,"y":1550},{"x":311,"y":1553},{"x":320,"y":1557},{"x":330,"y":1561},{"x":339,"y":1566},{"x":346,"y":1574},{"x":353,"y":1582},{"x":359,"y":1590},{"x":363,"y":1600},{"x":366,"y":1610}]}},{"id":10,"name":"Eye","kind":"line","colour":"ink","is_mirrored":true,"front":{"points":[{"x":270,"y":1310},{"x":273,"y":1314},{"x":277,"y":1319},{"x":280,"y":1323},{"x":283,"y":1328},{"x":286,"y":1333},{"x":289,"y":1337},{"x":293,"y":1342},{"x":296,"y":1347},{"x":299,"y":1351},{"x":303,"y":1355},{"x":306,"y":1360},{"x":309,"y":1364},{"x":313,"y":1368},{"x":317,"y":1372},{"x":321,"y":1376},{"x":325,"y":1380},{"x":330,"y":1383},{"x":334,"y":1387},{"x":339,"y":1389},{"x":344,"y":1391},{"x":349,"y":1393},{"x":354,"y":1396},{"x":360,"y":1398},{"x":365,"y":1399},{"x":370,"y":1401},{"x":376,"y":1402},{"x":381,"y":1403},{"x":387,"y":1404},{"x":392,"y":1404},{"x":398,"y":1405},{"x":404,"y":1405},{"x":409,"y":1406},{"x":415,"y":1406},{"x":420,"y":1406},{"x":426,"y":1406},{"x":431,"y":1406},{"x":437,"y":1405},{"x":442,"y":1404},{"x":448,"y":1403},{"x":453,"y":1402},{"x":459,"y":1400},{"x":464,"y":1398},{"x":469,"y":1396},{"x":474,"y":1393},{"x":479,"y":1391},{"x":483,"y":1387},{"x":487,"y":1384},{"x":492,"y":1380},{"x":496,"y":1377},{"x":500,"y":1373},{"x":504,"y":1369},{"x":508,"y":1365},{"x":512,"y":1361},{"x":516,"y":1357},{"x":519,"y":1353},{"x":523,"y":1349},{"x":527,"y":1345},{"x":531,"y":1341},{"x":535,"y":1336},{"x":538,"y":1332},{"x":542,"y":1328},{"x":546,"y":1324},{"x":550,"y":1320}]},"side":{"points":[{"x":390,"y":1320},{"x":393,"y":1324},{"x":395,"y":1328},{"x":398,"y":1332},{"x":400,"y":1336},{"x":403,"y":1341},{"x":405,"y":1345},{"x":407,"y":1349},{"x":410,"y":1353},{"x":413,"y":1357},{"x":415,"y":1361},{"x":418,"y":1365},{"x":420,"y":1370},{"x":423,"y":1374},{"x":426,"y":1378},{"x":429,"y":1381},{"x":432,"y":1385},{"x":436,"y":1388},{"x":439,"y":1392},{"x":443,"y":1395},{"x":447,"y":1398},{"x":451,"y":1400},{"x":455,"y":1402},{"x":459,"y":1404},{"x":464,"y":1406},{"x":469,"y":1407},{"x":473,"y":1408},{"x":478,"y":1409},{"x":483,"y":1409},{"x":488,"y":1409},{"x":493,"y":1409},{"x":498,"y":1409},{"x":502,"y":1409},{"x":507,"y":1409},{"x":512,"y":1409},{"x":517,"y":1409},{"x":522,"y":1408},{"x":526,"y":1407},{"x":531,"y":1406},{"x":536,"y":1405},{"x":541,"y":1404},{"x":545,"y":1402},{"x":550,"y":1400},{"x":554,"y":1398},{"x":558,"y":1395},{"x":561,"y":1392},{"x":565,"y":1388},{"x":568,"y":1385},{"x":571,"y":1381},{"x":575,"y":1378},{"x":577,"y":1374},{"x":580,"y":1370},{"x":583,"y":1366},{"x":585,"y":1362},{"x":588,"y":1357},{"x":590,"y":1353},{"x":592,"y":1349},{"x":595,"y":1345},{"x":598,"y":1341},{"x":600,"y":1337},{"x":603,"y":1332},{"x":605,"y":1328},{"x":607,"y":1324},{"x":610,"y":1320}]}},{"id":11,"name":"Muzzle","kind":"filled","colour":"cream","is_mirrored":false,"front":{"points":[{"x":0,"y":1410},{"x":31,"y":1412},{"x":62,"y":1415},{"x":93,"y":1421},{"x":123,"y":1428},{"x":152,"y":1439},{"x":181,"y":1450},{"x":209,"y":1464},{"x":236,"y":1480},{"x":260,"y":1499},{"x":282,"y":1521},{"x":302,"y":1545},{"x":319,"y":1571},{"x":334,"y":1599},{"x":346,"y":1627},{"x":355,"y":1657},{"x":360,"y":1688},{"x":358,"y":1719},{"x":348,"y":1748},{"x":336,"y":1777},{"x":320,"y":1804},{"x":302,"y":1829},{"x":283,"y":1853},{"x":261,"y":1875},{"x":237,"y":1895},{"x":210,"y":1911},{"x":182,"y":1924},{"x":152,"y":1934},{"x":122,"y":1941},{"x":91,"y":1945},{"x":60,"y":1949},{"x":29,"y":1950},{"x":-2,"y":1950},{"x":-33,"y":1949},{"x":-64,"y":1948},{"x":-95,"y":1944},{"x":-126,"y":1939},{"x":-157,"y":1934},{"x":-187,"y":1926},{"x":-216,"y":1914},{"x":-242,"y":1898},{"x":-267,"y":1879},{"x":-288,"y":1856},{"x":-307,"y":1832},{"x":-325,"y":1806},{"x":-339,"y":1778},{"x":-350,"y":1749},{"x":-359,"y":1719},{"x":-359,"y":1688},{"x":-354,"y":1658},{"x":-346,"y":1628},{"x":-333,"y":1599},{"x":-318,"y":1572},{"x":-301,"y":1546},{"x":-282,"y":1521},{"x":-260,"y":1499},{"x":-236,"y":1479},{"x":-209,"y":1463},{"x":-181,"y":1450},{"x":-152,"y":1439},{"x":-123,"y":1429},{"x":-93,"y":1421},{"x":-62,"y":1415},{"x":-31,"y":1411}]},"side":{"points":[{"x":760,"y":1420},{"x":789,"y":1421},{"x":817,"y":1423},{"x":846,"y":1426},{"x":874,"y":1431},{"x":902,"y":1437},{"x":930,"y":1445},{"x":957,"y":1454},{"x":983,"y":1465},{"x":1008,"y":1479},{"x":1030,"y":1497},{"x":1050,"y":1518},{"x":1066,"y":1542},{"x":1079,"y":1567},{"x":1089,"y":1594},{"x":1096,"y":1622},{"x":1100,"y":1650},{"x":1099,"y":1679},{"x":1093,"y":1707},{"x":1086,"y":1734},{"x":1075,"y":1761},{"x":1063,"y":1787},{"x":1049,"y":1812},{"x":1032,"y":1835},{"x":1014,"y":1857},{"x":992,"y":1876},{"x":969,"y":1892},{"x":944,"y":1906},{"x":917,"y":1917},{"x":890,"y":1927},{"x":863,"y":1935},{"x":835,"y":1941},{"x":807,"y":1946},{"x":778,"y":1949},{"x":749,"y":1950},{"x":721,"y":1948},{"x":692,"y":1944},{"x":665,"y":1937},{"x":637,"y":1929},{"x":611,"y":1918},{"x":585,"y":1905},{"x":561,"y":1889},{"x":540,"y":1870},{"x":523,"y":1847},{"x":509,"y":1822},{"x":498,"y":1796},{"x":490,"y":1768},{"x":484,"y":1740},{"x":480,"y":1712},{"x":480,"y":1683},{"x":483,"y":1655},{"x":489,"y":1627},{"x":496,"y":1599},{"x":508,"y":1573},{"x":519,"y":1546},{"x":534,"y":1522},{"x":551,"y":1499},{"x":572,"y":1479},{"x":596,"y":1463},{"x":621,"y":1450},{"x":647,"y":1439},{"x":675,"y":1431},{"x":703,"y":1425},{"x":731,"y":1421}]}},{"id":12,"name":"Mouth","kind":"line","colour":"ink","is_mirrored":false,"front":{"points":[{"x":-180,"y":1750},{"x":-174,"y":1755},{"x":-168,"y":1760},{"x":-162,"y":1766},{"x":-157,"y":1772},{"x":-151,"y":1777},{"x":-145,"y":1782},{"x":-139,"y":1787},{"x":-133,"y":1792},{"x":-127,"y":1797},{"x":-120,"y":1801},{"x":-113,"y":1805},{"x":-106,"y":1808},{"x":-98,"y":1810},{"x":-90,"y":1810},{"x":-83,"y":1807},{"x":-77,"y":1802},{"x":-71,"y":1796},{"x":-66,"y":1791},{"x":-62,"y":1784},{"x":-57,"y":1777},{"x":-52,"y":1771},{"x":-49,"y":1764},{"x":-45,"y":1757},{"x":-40,"y":1751},{"x":-35,"y":1745},{"x":-32,"y":1737},{"x":-27,"y":1731},{"x":-22,"y":1726},{"x":-17,"y":1719},{"x":-11,"y":1715},{"x":-3,"y":1711},{"x":4,"y":1711},{"x":11,"y":1714},{"x":17,"y":1719},{"x":23,"y":1724},{"x":28,"y":1731},{"x":32,"y":1737},{"x":37,"y":1744},{"x":41,"y":1750},{"x":45,"y":1758},{"x":49,"y":1764},{"x":54,"y":1770},{"x":58,"y":1777},{"x":62,"y":1784},{"x":67,"y":1790},{"x":72,"y":1796},{"x":77,"y":1802},{"x":84,"y":1807},{"x":91,"y":1810},{"x":99,"y":1811},{"x":106,"y":1808},{"x":113,"y":1805},{"x":120,"y":1801},{"x":127,"y":1797},{"x":133,"y":1793},{"x":139,"y":1787},{"x":145,"y":1782},{"x":151,"y":1777},{"x":157,"y":1772},{"x":162,"y":1766},{"x":169,"y":1761},{"x":174,"y":1755},{"x":180,"y":1750}]},"side":{"points":[{"x":780,"y":1740},{"x":784,"y":1744},{"x":788,"y":1748},{"x":793,"y":1752},{"x":797,"y":1756},{"x":802,"y":1759},{"x":806,"y":1763},{"x":811,"y":1767},{"x":815,"y":1771},{"x":819,"y":1775},{"x":823,"y":1779},{"x":828,"y":1782},{"x":833,"y":1786},{"x":838,"y":1789},{"x":842,"y":1792},{"x":848,"y":1795},{"x":853,"y":1797},{"x":859,"y":1799},{"x":864,"y":1801},{"x":870,"y":1802},{"x":876,"y":1803},{"x":881,"y":1803},{"x":887,"y":1803},{"x":893,"y":1803},{"x":899,"y":1803},{"x":905,"y":1803},{"x":910,"y":1801},{"x":916,"y":1800},{"x":922,"y":1800},{"x":928,"y":1799},{"x":933,"y":1797},{"x":939,"y":1796},{"x":945,"y":1794},{"x":950,"y":1793},{"x":956,"y":1792},{"x":961,"y":1789},{"x":966,"y":1787},{"x":972,"y":1785},{"x":977,"y":1782},{"x":982,"y":1779},{"x":987,"y":1777},{"x":992,"y":1773},{"x":997,"y":1770},{"x":1002,"y":1767},{"x":1006,"y":1763},{"x":1011,"y":1760},{"x":1016,"y":1756},{"x":1019,"y":1752},{"x":1024,"y":1748},{"x":1028,"y":1744},{"x":1030,"y":1739},{"x":1033,"y":1734},{"x":1037,"y":1730},{"x":1040,"y":1725},{"x":1042,"y":1719},{"x":1044,"y":1714},{"x":1047,"y":1708},{"x":1049,"y":1703},{"x":1051,"y":1697},{"x":1052,"y":1692},{"x":1054,"y":1686},{"x":1056,"y":1681},{"x":1058,"y":1675},{"x":1060,"y":1670}]}},{"id":13,"name":"Nose","kind":"filled","colour":"ink","is_mirrored":false,"front":{"points":[{"x":0,"y":1480},{"x":12,"y":1480},{"x":23,"y":1481},{"x":35,"y":1482},{"x":47,"y":1483},{"x":58,"y":1485},{"x":70,"y":1487},{"x":81,"y":1489},{"x":92,"y":1493},{"x":103,"y":1497},{"x":114,"y":1502},{"x":122,"y":1509},{"x":131,"y":1517},{"x":137,"y":1527},{"x":137,"y":1539},{"x":134,"y":1550},{"x":129,"y":1561},{"x":123,"y":1571},{"x":116,"y":1580},{"x":110,"y":1590},{"x":103,"y":1600},{"x":96,"y":1609},{"x":89,"y":1618},{"x":82,"y":1628},{"x":75,"y":1637},{"x":67,"y":1646},{"x":59,"y":1654},{"x":50,"y":1661},{"x":41,"y":1669},{"x":32,"y":1677},{"x":22,"y":1683},{"x":12,"y":1688},{"x":0,"y":1690},{"x":-12,"y":1688},{"x":-22,"y":1683},{"x":-32,"y":1677},{"x":-41,"y":1669},{"x":-50,"y":1661},{"x":-58,"y":1653},{"x":-66,"y":1645},{"x":-74,"y":1637},{"x":-82,"y":1627},{"x":-89,"y":1618},{"x":-96,"y":1609},{"x":-103,"y":1600},{"x":-110,"y":1590},{"x":-117,"y":1581},{"x":-124,"y":1571},{"x":-129,"y":1561},{"x":-135,"y":1551},{"x":-138,"y":1539},{"x":-136,"y":1528},{"x":-131,"y":1517},{"x":-123,"y":1509},{"x":-114,"y":1502},{"x":-103,"y":1497},{"x":-92,"y":1492},{"x":-81,"y":1489},{"x":-70,"y":1487},{"x":-58,"y":1484},{"x":-47,"y":1483},{"x":-35,"y":1482},{"x":-23,"y":1480},{"x":-12,"y":1480}]},"side":{"points":[{"x":1020,"y":1460},{"x":1030,"y":1460},{"x":1040,"y":1460},{"x":1050,"y":1459},{"x":1060,"y":1461},{"x":1070,"y":1463},{"x":1080,"y":1465},{"x":1090,"y":1467},{"x":1100,"y":1470},{"x":1109,"y":1475},{"x":1118,"y":1479},{"x":1127,"y":1484},{"x":1134,"y":1491},{"x":1142,"y":1498},{"x":1149,"y":1505},{"x":1154,"y":1514},{"x":1158,"y":1523},{"x":1160,"y":1533},{"x":1160,"y":1543},{"x":1159,"y":1553},{"x":1156,"y":1563},{"x":1153,"y":1573},{"x":1149,"y":1582},{"x":1145,"y":1591},{"x":1140,"y":1600},{"x":1135,"y":1609},{"x":1130,"y":1618},{"x":1125,"y":1626},{"x":1119,"y":1635},{"x":1113,"y":1643},{"x":1107,"y":1651},{"x":1100,"y":1658},{"x":1092,"y":1665},{"x":1083,"y":1669},{"x":1073,"y":1669},{"x":1063,"y":1667},{"x":1054,"y":1663},{"x":1046,"y":1657},{"x":1038,"y":1651},{"x":1030,"y":1645},{"x":1022,"y":1637},{"x":1015,"y":1630},{"x":1008,"y":1623},{"x":1001,"y":1616},{"x":994,"y":1608},{"x":987,"y":1601},{"x":981,"y":1593},{"x":974,"y":1585},{"x":968,"y":1578},{"x":961,"y":1570},{"x":956,"y":1561},{"x":952,"y":1551},{"x":949,"y":1542},{"x":947,"y":1532},{"x":947,"y":1522},{"x":950,"y":1512},{"x":954,"y":1503},{"x":960,"y":1495},{"x":967,"y":1488},{"x":975,"y":1481},{"x":983,"y":1475},{"x":992,"y":1471},{"x":1000,"y":1466},{"x":1010,"y":1463}]}},{"id":14,"name":"Cap tip","kind":"filled","colour":"sky","is_mirrored":false,"front":{"points":[{"x":60,"y":220},{"x":89,"y":195},{"x":124,"y":176},{"x":160,"y":162},{"x":197,"y":150},{"x":234,"y":140},{"x":272,"y":131},{"x":311,"y":123},{"x":349,"y":117},{"x":388,"y":113},{"x":427,"y":110},{"x":465,"y":109},{"x":504,"y":109},{"x":543,"y":111},{"x":582,"y":114},{"x":621,"y":119},{"x":659,"y":125},{"x":697,"y":132},{"x":735,"y":142},{"x":773,"y":153},{"x":809,"y":166},{"x":845,"y":182},{"x":879,"y":200},{"x":912,"y":221},{"x":944,"y":243},{"x":975,"y":266},{"x":1006,"y":291},{"x":1035,"y":316},{"x":1064,"y":342},{"x":1092,"y":369},{"x":1118,"y":398},{"x":1130,"y":433},{"x":1097,"y":449},{"x":1058,"y":450},{"x":1019,"y":447},{"x":981,"y":438},{"x":944,"y":427},{"x":907,"y":415},{"x":869,"y":404},{"x":832,"y":394},{"x":794,"y":386},{"x":755,"y":381},{"x":716,"y":380},{"x":678,"y":386},{"x":640,"y":395},{"x":603,"y":408},{"x":567,"y":422},{"x":531,"y":437},{"x":495,"y":452},{"x":458,"y":465},{"x":421,"y":476},{"x":383,"y":482},{"x":344,"y":487},{"x":305,"y":490},{"x":266,"y":491},{"x":227,"y":487},{"x":190,"y":477},{"x":157,"y":457},{"x":129,"y":430},{"x":105,"y":399},{"x":84,"y":367},{"x":66,"y":332},{"x":54,"y":295},{"x":48,"y":256}]},"side":{"points":[{"x":60,"y":240},{"x":49,"y":219},{"x":34,"y":200},{"x":17,"y":183},{"x":-1,"y":167},{"x":-21,"y":153},{"x":-41,"y":141},{"x":-63,"y":130},{"x":-85,"y":121},{"x":-108,"y":113},{"x":-131,"y":108},{"x":-155,"y":104},{"x":-179,"y":104},{"x":-203,"y":105},{"x":-227,"y":107},{"x":-251,"y":110},{"x":-274,"y":115},{"x":-297,"y":122},{"x":-320,"y":130},{"x":-342,"y":140},{"x":-363,"y":152},{"x":-381,"y":167},{"x":-399,"y":184},{"x":-414,"y":202},{"x":-428,"y":222},{"x":-442,"y":241},{"x":-455,"y":261},{"x":-467,"y":283},{"x":-478,"y":304},{"x":-487,"y":326},{"x":-497,"y":348},{"x":-502,"y":372},{"x":-500,"y":395},{"x":-489,"y":417},{"x":-471,"y":433},{"x":-451,"y":445},{"x":-428,"y":451},{"x":-405,"y":445},{"x":-383,"y":436},{"x":-361,"y":427},{"x":-338,"y":420},{"x":-314,"y":421},{"x":-291,"y":429},{"x":-270,"y":441},{"x":-250,"y":453},{"x":-229,"y":466},{"x":-207,"y":474},{"x":-183,"y":479},{"x":-159,"y":480},{"x":-135,"y":480},{"x":-111,"y":479},{"x":-87,"y":476},{"x":-64,"y":471},{"x":-41,"y":465},{"x":-19,"y":454},{"x":0,"y":440},{"x":15,"y":421},{"x":28,"y":401},{"x":39,"y":379},{"x":48,"y":357},{"x":56,"y":335},{"x":62,"y":311},{"x":65,"y":288},{"x":65,"y":264}]}},{"id":15,"name":"Pompom","kind":"filled","colour":"snow","is_mirrored":false,"front":{"points":[{"x":1244,"y":460},{"x":1242,"y":475},{"x":1238,"y":491},{"x":1233,"y":505},{"x":1226,"y":519},{"x":1219,"y":533},{"x":1210,"y":546},{"x":1200,"y":558},{"x":1190,"y":570},{"x":1178,"y":580},{"x":1166,"y":590},{"x":1153,"y":599},{"x":1139,"y":606},{"x":1125,"y":612},{"x":1110,"y":617},{"x":1095,"y":621},{"x":1079,"y":622},{"x":1064,"y":621},{"x":1048,"y":618},{"x":1033,"y":614},{"x":1019,"y":607},{"x":1005,"y":601},{"x":991,"y":594},{"x":978,"y":585},{"x":966,"y":574},{"x":957,"y":562},{"x":948,"y":549},{"x":941,"y":535},{"x":935,"y":521},{"x":931,"y":506},{"x":927,"y":491},{"x":925,"y":475},{"x":924,"y":459},{"x":925,"y":444},{"x":927,"y":428},{"x":931,"y":413},{"x":935,"y":398},{"x":940,"y":383},{"x":946,"y":369},{"x":954,"y":356},{"x":964,"y":344},{"x":976,"y":334},{"x":990,"y":325},{"x":1004,"y":319},{"x":1018,"y":313},{"x":1033,"y":309},{"x":1049,"y":305},{"x":1064,"y":303},{"x":1080,"y":302},{"x":1095,"y":303},{"x":1111,"y":306},{"x":1126,"y":310},{"x":1140,"y":316},{"x":1154,"y":322},{"x":1168,"y":330},{"x":1181,"y":339},{"x":1193,"y":349},{"x":1203,"y":361},{"x":1213,"y":373},{"x":1221,"y":386},{"x":1228,"y":400},{"x":1234,"y":414},{"x":1239,"y":429},{"x":1243,"y":444}]},"side":{"points":[{"x":-296,"y":460},{"x":-298,"y":475},{"x":-302,"y":491},{"x":-307,"y":505},{"x":-314,"y":519},{"x":-321,"y":533},{"x":-330,"y":546},{"x":-340,"y":558},{"x":-350,"y":570},{"x":-362,"y":580},{"x":-374,"y":590},{"x":-387,"y":599},{"x":-401,"y":606},{"x":-415,"y":612},{"x":-430,"y":617},{"x":-445,"y":621},{"x":-461,"y":622},{"x":-476,"y":621},{"x":-492,"y":618},{"x":-507,"y":614},{"x":-521,"y":607},{"x":-535,"y":601},{"x":-549,"y":594},{"x":-562,"y":585},{"x":-574,"y":574},{"x":-583,"y":562},{"x":-592,"y":549},{"x":-599,"y":535},{"x":-605,"y":521},{"x":-609,"y":506},{"x":-613,"y":491},{"x":-615,"y":475},{"x":-616,"y":459},{"x":-615,"y":444},{"x":-613,"y":428},{"x":-609,"y":413},{"x":-605,"y":398},{"x":-600,"y":383},{"x":-594,"y":369},{"x":-586,"y":356},{"x":-576,"y":344},{"x":-564,"y":334},{"x":-550,"y":325},{"x":-536,"y":319},{"x":-522,"y":313},{"x":-507,"y":309},{"x":-491,"y":305},{"x":-476,"y":303},{"x":-460,"y":302},{"x":-445,"y":303},{"x":-429,"y":306},{"x":-414,"y":310},{"x":-400,"y":316},{"x":-386,"y":322},{"x":-372,"y":330},{"x":-359,"y":339},{"x":-347,"y":349},{"x":-337,"y":361},{"x":-327,"y":373},{"x":-319,"y":386},{"x":-312,"y":400},{"x":-306,"y":414},{"x":-301,"y":429},{"x":-297,"y":444}]}},{"id":16,"name":"Nightcap","kind":"filled","colour":"sky","is_mirrored":false,"front":{"points":[{"x":-570,"y":840},{"x":-589,"y":796},{"x":-582,"y":748},{"x":-564,"y":702},{"x":-542,"y":659},{"x":-517,"y":617},{"x":-489,"y":576},{"x":-461,"y":536},{"x":-432,"y":497},{"x":-403,"y":458},{"x":-369,"y":422},{"x":-335,"y":387},{"x":-299,"y":355},{"x":-261,"y":323},{"x":-222,"y":294},{"x":-181,"y":267},{"x":-140,"y":241},{"x":-96,"y":218},{"x":-52,"y":198},{"x":-7,"y":180},{"x":40,"y":165},{"x":87,"y":153},{"x":136,"y":148},{"x":185,"y":151},{"x":231,"y":165},{"x":272,"y":193},{"x":306,"y":228},{"x":334,"y":267},{"x":361,"y":308},{"x":384,"y":352},{"x":406,"y":395},{"x":430,"y":438},{"x":455,"y":480},{"x":479,"y":522},{"x":505,"y":564},{"x":529,"y":607},{"x":551,"y":650},{"x":572,"y":694},{"x":588,"y":740},{"x":597,"y":788},{"x":583,"y":834},{"x":544,"y":862},{"x":498,"y":876},{"x":449,"y":883},{"x":400,"y":886},{"x":352,"y":888},{"x":303,"y":888},{"x":254,"y":888},{"x":205,"y":886},{"x":156,"y":884},{"x":107,"y":882},{"x":58,"y":880},{"x":9,"y":880},{"x":-40,"y":880},{"x":-88,"y":881},{"x":-137,"y":883},{"x":-186,"y":884},{"x":-235,"y":884},{"x":-284,"y":885},{"x":-333,"y":885},{"x":-382,"y":883},{"x":-431,"y":880},{"x":-479,"y":874},{"x":-526,"y":862}]},"side":{"points":[{"x":560,"y":840},{"x":580,"y":797},{"x":575,"y":750},{"x":561,"y":704},{"x":541,"y":661},{"x":519,"y":619},{"x":494,"y":577},{"x":469,"y":537},{"x":442,"y":497},{"x":413,"y":459},{"x":383,"y":422},{"x":350,"y":387},{"x":315,"y":354},{"x":279,"y":323},{"x":241,"y":294},{"x":201,"y":267},{"x":161,"y":242},{"x":119,"y":219},{"x":76,"y":198},{"x":32,"y":179},{"x":-14,"y":163},{"x":-60,"y":154},{"x":-108,"y":151},{"x":-155,"y":159},{"x":-198,"y":180},{"x":-235,"y":210},{"x":-266,"y":246},{"x":-295,"y":284},{"x":-322,"y":324},{"x":-347,"y":364},{"x":-371,"y":406},{"x":-397,"y":446},{"x":-422,"y":487},{"x":-448,"y":527},{"x":-473,"y":568},{"x":-498,"y":609},{"x":-522,"y":650},{"x":-543,"y":693},{"x":-561,"y":738},{"x":-572,"y":784},{"x":-565,"y":830},{"x":-530,"y":861},{"x":-485,"y":875},{"x":-437,"y":883},{"x":-390,"y":886},{"x":-342,"y":888},{"x":-294,"y":888},{"x":-246,"y":888},{"x":-198,"y":886},{"x":-150,"y":884},{"x":-103,"y":882},{"x":-55,"y":880},{"x":-7,"y":880},{"x":41,"y":880},{"x":89,"y":882},{"x":137,"y":883},{"x":185,"y":884},{"x":232,"y":884},{"x":280,"y":885},{"x":328,"y":885},{"x":376,"y":883},{"x":424,"y":880},{"x":471,"y":873},{"x":517,"y":861}]}},{"id":17,"name":"Brim","kind":"filled","colour":"snow","is_mirrored":false,"front":{"points":[{"x":0,"y":680},{"x":45,"y":681},{"x":90,"y":683},{"x":136,"y":685},{"x":181,"y":689},{"x":226,"y":693},{"x":271,"y":698},{"x":316,"y":704},{"x":360,"y":712},{"x":405,"y":721},{"x":448,"y":733},{"x":492,"y":746},{"x":534,"y":762},{"x":574,"y":783},{"x":610,"y":810},{"x":635,"y":847},{"x":648,"y":890},{"x":646,"y":935},{"x":626,"y":975},{"x":584,"y":988},{"x":539,"y":984},{"x":494,"y":978},{"x":450,"y":969},{"x":405,"y":963},{"x":360,"y":958},{"x":315,"y":952},{"x":270,"y":946},{"x":225,"y":939},{"x":181,"y":934},{"x":136,"y":928},{"x":91,"y":924},{"x":45,"y":921},{"x":0,"y":920},{"x":-45,"y":921},{"x":-90,"y":924},{"x":-135,"y":928},{"x":-180,"y":934},{"x":-225,"y":941},{"x":-270,"y":946},{"x":-315,"y":953},{"x":-360,"y":958},{"x":-405,"y":963},{"x":-449,"y":970},{"x":-494,"y":978},{"x":-539,"y":984},{"x":-584,"y":988},{"x":-626,"y":975},{"x":-646,"y":935},{"x":-648,"y":890},{"x":-636,"y":847},{"x":-610,"y":809},{"x":-574,"y":783},{"x":-534,"y":762},{"x":-492,"y":746},{"x":-449,"y":732},{"x":-405,"y":721},{"x":-360,"y":712},{"x":-316,"y":705},{"x":-271,"y":698},{"x":-226,"y":693},{"x":-181,"y":688},{"x":-136,"y":685},{"x":-90,"y":682},{"x":-45,"y":680}]},"side":{"points":[{"x":0,"y":680},{"x":45,"y":681},{"x":90,"y":683},{"x":136,"y":685},{"x":181,"y":689},{"x":226,"y":693},{"x":271,"y":698},{"x":316,"y":704},{"x":360,"y":712},{"x":405,"y":721},{"x":448,"y":733},{"x":492,"y":746},{"x":534,"y":762},{"x":574,"y":783},{"x":610,"y":810},{"x":635,"y":847},{"x":648,"y":890},{"x":646,"y":935},{"x":626,"y":975},{"x":584,"y":988},{"x":539,"y":984},{"x":494,"y":978},{"x":450,"y":969},{"x":405,"y":963},{"x":360,"y":958},{"x":315,"y":952},{"x":270,"y":946},{"x":225,"y":939},{"x":181,"y":934},{"x":136,"y":928},{"x":91,"y":924},{"x":45,"y":921},{"x":0,"y":920},{"x":-45,"y":921},{"x":-90,"y":924},{"x":-135,"y":928},{"x":-180,"y":934},{"x":-225,"y":941},{"x":-270,"y":946},{"x":-315,"y":953},{"x":-360,"y":958},{"x":-405,"y":963},{"x":-449,"y":970},{"x":-494,"y":978},{"x":-539,"y":984},{"x":-584,"y":988},{"x":-626,"y":975},{"x":-646,"y":935},{"x":-648,"y":890},{"x":-636,"y":847},{"x":-610,"y":809},{"x":-574,"y":783},{"x":-534,"y":762},{"x":-492,"y":746},{"x":-449,"y":732},{"x":-405,"y":721},{"x":-360,"y":712},{"x":-316,"y":705},{"x":-271,"y":698},{"x":-226,"y":693},{"x":-181,"y":688},{"x":-136,"y":685},{"x":-90,"y":682},{"x":-45,"y":680}]}}]}