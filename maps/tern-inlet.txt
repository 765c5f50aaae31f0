// An invented hamlet. Each row is drawn between bars, and then its buildings are listed from left
// to right, as NAME=DWELLINGS.
//   . land   ~ water   # path   = bridge   @ the crew's base   o building
name: Tern Inlet
metres per square: 25

|......................~.....................|
|........o.............~~............~~~~....| Weather station=1
|...o#########..........~...........~~~~~~~..| Airstrip=0
|............#..........~~...........~~~~~~..|
|............#.....o#####=######.......~~~...| House 502=2
|......o..o.o#...o..#o...~~....#.............| House 401=1; House 404=1; House 406=1; House 408=2; House 410=1
|.....o################o.~~...o#.............| House 402=1; House 412=1; House 601=1
|......#.o.o.#..o.o.#o....~~...#.o...o.o.o...| House 403=1; House 405=1; House 407=1; House 409=1; House 411=1; House 701=2; House 702=1; House 704=2; House 705=1
|......#.....#......#.....~~...############..|
|..o.o.#o.o.o#.o.o..#o.o..~~...#...o#o...o#o.| House 302=1; House 303=2; House 503=1; Health centre=0; House 307=1; House 308=1; Teachers' flats=8; House 311=2; House 313=1; House 901=1; House 703=2; House 706=2; House 707=1
|o######################o.~~...#....#.....#..| House 301=1; House 315=1
|...#.o.o.o.o#.o..o.#o.o.~~~..o#....#.....#o.| House 304=1; House 305=1; House 306=4; School=0; House 309=1; House 310=2; House 312=1; House 314=1; House 602=1; House 708=2
|...#........#......#....~~~...#o.o.#o.o..#..| House 603=1; Ridge flats=10; House 803=2; House 804=1
|...#....o.o.#o.o...#o...~~~..o#########o.o..| House 204=1; House 205=1; Hotel=0; House 207=1; House 210=1; House 801=1; House 805=4; House 709=1
|..o#########@##########o~~~...#o...o..#.....| House 201=2; House 212=4; House 604=2; House 802=1
|...#o..o..o.#o..o.o..#o.~~~~.o#.......#....~| House 202=1; House 203=2; Elders' lodge=12; House 206=1; House 208=2; House 209=2; House 211=1; House 605=1
|...#........#........#..~~~~..#o..o...o...~~| House 607=1; House 609=1; House 806=1
|..o#o..o.o..#.o..o..o#..~~~~..######o...~~~~| House 501=1; House 102=1; House 104=1; House 105=2; Co-op store=0; House 109=4; House 111=1; House 611=1
|...###################o~~~~~..o..o.o.~~~~~~~| House 112=1; House 606=1; House 608=1; House 610=1
|~..o.o..o.o.o...o..o...~~~~~~.....~~~~~~~~~~| House 101=1; House 103=1; Beach sixplex=6; House 106=1; House 107=1; House 108=1; House 110=2
|~~~.................~~~~~~~~~~~~~~~~~~~~.~~~|
|~~~~~~......~~~~~~~~~~~~~~~~~~~~~~~~~~~.o.~~| Island cabin=1
|~~~~~~~~~~~~~~~~~~~~~~~~~~~~~~~~~~~~~~....~~|
|~~~~~~~~~~~~~~~~~~~~~~~~~~~~~~~~~~~~~~~~~~~~|
