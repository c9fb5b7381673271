{"seed":2,"tick":40,"books":{"cash":11916,"past":[{"day":0,"food":0,"purchases":3800,"fees":1920,"refunds":0},{"day":1,"food":160,"purchases":1400,"fees":2100,"refunds":0},{"day":2,"food":160,"purchases":0,"fees":2100,"refunds":0},{"day":3,"food":160,"purchases":2000,"fees":2100,"refunds":0},{"day":4,"food":160,"purchases":5400,"fees":2660,"refunds":0},{"day":5,"food":240,"purchases":3000,"fees":2940,"refunds":0},{"day":6,"food":240,"purchases":3000,"fees":3010,"refunds":0},{"day":7,"food":180,"purchases":2400,"fees":3640,"refunds":0},{"day":8,"food":240,"purchases":0,"fees":3850,"refunds":0},{"day":9,"food":240,"purchases":2000,"fees":4060,"refunds":0},{"day":10,"food":240,"purchases":6400,"fees":4620,"refunds":0},{"day":11,"food":330,"purchases":3200,"fees":5390,"refunds":0},{"day":12,"food":330,"purchases":7400,"fees":5660,"refunds":0},{"day":13,"food":390,"purchases":6600,"fees":5660,"refunds":0},{"day":14,"food":650,"purchases":0,"fees":5660,"refunds":0},{"day":15,"food":650,"purchases":0,"fees":5660,"refunds":0},{"day":16,"food":650,"purchases":0,"fees":5660,"refunds":0},{"day":17,"food":650,"purchases":0,"fees":5660,"refunds":0},{"day":18,"food":650,"purchases":0,"fees":5660,"refunds":0},{"day":19,"food":650,"purchases":0,"fees":5660,"refunds":0},{"day":20,"food":650,"purchases":0,"fees":5660,"refunds":0},{"day":21,"food":5200,"purchases":0,"fees":0,"refunds":0},{"day":22,"food":5200,"purchases":0,"fees":0,"refunds":0},{"day":23,"food":5200,"purchases":0,"fees":0,"refunds":0},{"day":24,"food":5200,"purchases":0,"fees":0,"refunds":0},{"day":25,"food":5200,"purchases":0,"fees":0,"refunds":0},{"day":26,"food":5200,"purchases":0,"fees":0,"refunds":0},{"day":27,"food":5200,"purchases":0,"fees":0,"refunds":0},{"day":28,"food":520,"purchases":200,"fees":4470,"refunds":560},{"day":29,"food":520,"purchases":200,"fees":5256,"refunds":0}],"today":{"day":30,"food":520,"purchases":0,"fees":0,"refunds":0},"owed":0},"staff":{"pigs":[{"id":0,"bond":0,"character":{"name":"Pip","temper":"bossy","coat":0},"posting":"cottage","fed_on":30},{"id":1,"bond":0,"character":{"name":"Wheek","temper":"chatty","coat":1},"posting":"cottage","fed_on":30},{"id":2,"bond":2,"character":{"name":"Spick","temper":"mellow","coat":5},"posting":"cottage","fed_on":30},{"id":3,"bond":2,"character":{"name":"Span","temper":"chatty","coat":4},"posting":"cottage","fed_on":30},{"id":4,"bond":4,"character":{"name":"Hustle","temper":"shy","coat":0},"posting":"semi","fed_on":30},{"id":5,"bond":4,"character":{"name":"Bustle","temper":"mellow","coat":11},"posting":"semi","fed_on":30},{"id":6,"bond":6,"character":{"name":"Mochi","temper":"mellow","coat":0},"posting":"semi","fed_on":30},{"id":7,"bond":6,"character":{"name":"Matcha","temper":"shy","coat":9},"posting":"semi","fed_on":30},{"id":8,"bond":8,"character":{"name":"Truffle","temper":"shy","coat":3},"posting":"students","fed_on":30},{"id":9,"bond":9,"character":{"name":"Salt","temper":"mellow","coat":7},"posting":"students","fed_on":30},{"id":10,"bond":9,"character":{"name":"Pepper","temper":"mellow","coat":8},"posting":"students","fed_on":30},{"id":11,"bond":11,"character":{"name":"Maple","temper":"mellow","coat":3},"posting":"students","fed_on":30},{"id":12,"bond":11,"character":{"name":"Pecan","temper":"shy","coat":0},"posting":"students","fed_on":30}]},"motions":[{"at":{"x":1,"y":3},"activity":"grazing","goal":{"x":1,"y":3},"chews":32,"bites":4},{"at":{"x":1,"y":4},"activity":"grazing","goal":{"x":1,"y":4},"chews":52,"bites":3},{"at":{"x":1,"y":3},"activity":"grazing","goal":{"x":1,"y":3},"chews":0,"bites":3},{"at":{"x":1,"y":4},"activity":"grazing","goal":{"x":1,"y":4},"chews":22,"bites":4},{"at":{"x":1,"y":2},"activity":"grazing","goal":{"x":1,"y":2},"chews":19,"bites":3},{"at":{"x":2,"y":2},"activity":"grazing","goal":{"x":2,"y":2},"chews":14,"bites":3},{"at":{"x":1,"y":3},"activity":"grazing","goal":{"x":1,"y":3},"chews":7,"bites":3},{"at":{"x":1,"y":4},"activity":"walking","goal":{"x":1,"y":4},"chews":8,"bites":3},{"at":{"x":9,"y":5},"activity":"grazing","goal":{"x":9,"y":5},"chews":29,"bites":3},{"at":{"x":9,"y":5},"activity":"grazing","goal":{"x":9,"y":5},"chews":21,"bites":2},{"at":{"x":9,"y":5},"activity":"grazing","goal":{"x":9,"y":5},"chews":14,"bites":2},{"at":{"x":9,"y":5},"activity":"grazing","goal":{"x":9,"y":5},"chews":35,"bites":2},{"at":{"x":9,"y":5},"activity":"grazing","goal":{"x":9,"y":5},"chews":29,"bites":3}],"sites":[{"place":"shed","lawn":{"wanted":1,"squares":[],"shelters":[]},"pens":1,"kitchen":{"call":"quiet","ticks_left":0,"has_had_squeal":false},"inspection":{"day":29,"squares":0,"fee":0},"contract":{"terms":"tidy","standing":"content","is_first_season":false,"count":0,"tallies":[]}},{"place":"cottage","lawn":{"wanted":3,"squares":[{"spot":{"x":3,"y":0},"plant":"fescue","height":3,"sprout":99},{"spot":{"x":4,"y":0},"plant":"fescue","height":3,"sprout":46},{"spot":{"x":5,"y":0},"plant":"fescue","height":4,"sprout":6},{"spot":{"x":6,"y":0},"plant":"fescue","height":4,"sprout":8},{"spot":{"x":0,"y":1},"plant":"fescue","height":4,"sprout":23},{"spot":{"x":1,"y":1},"plant":"ryegrass","height":3,"sprout":69},{"spot":{"x":2,"y":1},"plant":"ryegrass","height":3,"sprout":91},{"spot":{"x":3,"y":1},"plant":"ryegrass","height":4,"sprout":15},{"spot":{"x":4,"y":1},"plant":"ryegrass","height":4,"sprout":8},{"spot":{"x":5,"y":1},"plant":"fescue","height":4,"sprout":24},{"spot":{"x":6,"y":1},"plant":"fescue","height":4,"sprout":40},{"spot":{"x":7,"y":1},"plant":"fescue","height":4,"sprout":43},{"spot":{"x":0,"y":2},"plant":"ryegrass","height":3,"sprout":12},{"spot":{"x":1,"y":2},"plant":"ryegrass","height":3,"sprout":1},{"spot":{"x":2,"y":2},"plant":"dandelion","height":3,"sprout":38},{"spot":{"x":3,"y":2},"plant":"ryegrass","height":3,"sprout":17},{"spot":{"x":4,"y":2},"plant":"ryegrass","height":3,"sprout":98},{"spot":{"x":5,"y":2},"plant":"ryegrass","height":3,"sprout":98},{"spot":{"x":6,"y":2},"plant":"ryegrass","height":3,"sprout":93},{"spot":{"x":7,"y":2},"plant":"fescue","height":4,"sprout":14},{"spot":{"x":8,"y":2},"plant":"fescue","height":5,"sprout":0},{"spot":{"x":1,"y":3},"plant":"ryegrass","height":3,"sprout":6},{"spot":{"x":2,"y":3},"plant":"ryegrass","height":3,"sprout":17},{"spot":{"x":3,"y":3},"plant":"ryegrass","height":3,"sprout":94},{"spot":{"x":4,"y":3},"plant":"ryegrass","height":4,"sprout":70},{"spot":{"x":5,"y":3},"plant":"clover","height":3,"sprout":51},{"spot":{"x":6,"y":3},"plant":"clover","height":3,"sprout":66},{"spot":{"x":7,"y":3},"plant":"ryegrass","height":4,"sprout":81},{"spot":{"x":8,"y":3},"plant":"fescue","height":5,"sprout":91},{"spot":{"x":0,"y":4},"plant":"ryegrass","height":3,"sprout":10},{"spot":{"x":1,"y":4},"plant":"ryegrass","height":4,"sprout":11},{"spot":{"x":2,"y":4},"plant":"ryegrass","height":3,"sprout":12},{"spot":{"x":3,"y":4},"plant":"ryegrass","height":3,"sprout":84},{"spot":{"x":4,"y":4},"plant":"clover","height":3,"sprout":38},{"spot":{"x":5,"y":4},"plant":"ryegrass","height":3,"sprout":90},{"spot":{"x":6,"y":4},"plant":"ryegrass","height":3,"sprout":82},{"spot":{"x":7,"y":4},"plant":"dandelion","height":3,"sprout":16},{"spot":{"x":8,"y":4},"plant":"ryegrass","height":5,"sprout":92},{"spot":{"x":3,"y":5},"plant":"ryegrass","height":6,"sprout":10},{"spot":{"x":4,"y":5},"plant":"ryegrass","height":4,"sprout":21},{"spot":{"x":5,"y":5},"plant":"ryegrass","height":4,"sprout":75},{"spot":{"x":6,"y":5},"plant":"ryegrass","height":4,"sprout":4},{"spot":{"x":7,"y":5},"plant":"fescue","height":5,"sprout":23}],"shelters":[{"design":"igloo","spot":{"x":5,"y":3}},{"design":"igloo","spot":{"x":1,"y":2}},{"design":"igloo","spot":{"x":5,"y":0}}]},"pens":1,"kitchen":{"call":"quiet","ticks_left":0,"has_had_squeal":true},"inspection":{"day":29,"squares":37,"fee":2664},"contract":{"terms":"immaculate","standing":"content","is_first_season":false,"count":66,"tallies":[]}},{"place":"semi","lawn":{"wanted":4,"squares":[{"spot":{"x":2,"y":0},"plant":"ryegrass","height":5,"sprout":64},{"spot":{"x":3,"y":0},"plant":"ryegrass","height":5,"sprout":73},{"spot":{"x":4,"y":0},"plant":"ryegrass","height":5,"sprout":20},{"spot":{"x":5,"y":0},"plant":"fescue","height":6,"sprout":6},{"spot":{"x":6,"y":0},"plant":"fescue","height":6,"sprout":8},{"spot":{"x":1,"y":1},"plant":"ryegrass","height":5,"sprout":69},{"spot":{"x":2,"y":1},"plant":"ryegrass","height":4,"sprout":91},{"spot":{"x":3,"y":1},"plant":"dandelion","height":4,"sprout":51},{"spot":{"x":4,"y":1},"plant":"ryegrass","height":5,"sprout":8},{"spot":{"x":5,"y":1},"plant":"ryegrass","height":4,"sprout":98},{"spot":{"x":6,"y":1},"plant":"fescue","height":6,"sprout":40},{"spot":{"x":0,"y":2},"plant":"ryegrass","height":5,"sprout":12},{"spot":{"x":1,"y":2},"plant":"ryegrass","height":5,"sprout":1},{"spot":{"x":2,"y":2},"plant":"ryegrass","height":5,"sprout":2},{"spot":{"x":3,"y":2},"plant":"dandelion","height":4,"sprout":53},{"spot":{"x":4,"y":2},"plant":"ryegrass","height":4,"sprout":98},{"spot":{"x":5,"y":2},"plant":"ryegrass","height":4,"sprout":98},{"spot":{"x":6,"y":2},"plant":"ryegrass","height":5,"sprout":93},{"spot":{"x":7,"y":2},"plant":"fescue","height":6,"sprout":14},{"spot":{"x":8,"y":2},"plant":"fescue","height":6,"sprout":0},{"spot":{"x":9,"y":2},"plant":"fescue","height":6,"sprout":19},{"spot":{"x":1,"y":3},"plant":"ryegrass","height":5,"sprout":6},{"spot":{"x":2,"y":3},"plant":"ryegrass","height":4,"sprout":17},{"spot":{"x":3,"y":3},"plant":"ryegrass","height":4,"sprout":94},{"spot":{"x":4,"y":3},"plant":"ryegrass","height":5,"sprout":70},{"spot":{"x":5,"y":3},"plant":"ryegrass","height":4,"sprout":91},{"spot":{"x":6,"y":3},"plant":"dandelion","height":4,"sprout":42},{"spot":{"x":7,"y":3},"plant":"ryegrass","height":5,"sprout":81},{"spot":{"x":8,"y":3},"plant":"ryegrass","height":6,"sprout":65},{"spot":{"x":9,"y":3},"plant":"fescue","height":6,"sprout":12},{"spot":{"x":0,"y":4},"plant":"ryegrass","height":7,"sprout":10},{"spot":{"x":1,"y":4},"plant":"ryegrass","height":5,"sprout":11},{"spot":{"x":2,"y":4},"plant":"clover","height":4,"sprout":72},{"spot":{"x":3,"y":4},"plant":"clover","height":4,"sprout":44},{"spot":{"x":4,"y":4},"plant":"ryegrass","height":5,"sprout":78},{"spot":{"x":5,"y":4},"plant":"ryegrass","height":4,"sprout":90},{"spot":{"x":6,"y":4},"plant":"ryegrass","height":6,"sprout":82},{"spot":{"x":7,"y":4},"plant":"ryegrass","height":6,"sprout":80},{"spot":{"x":8,"y":4},"plant":"dandelion","height":4,"sprout":28},{"spot":{"x":9,"y":4},"plant":"ryegrass","height":6,"sprout":87},{"spot":{"x":0,"y":5},"plant":"ryegrass","height":7,"sprout":15},{"spot":{"x":1,"y":5},"plant":"ryegrass","height":5,"sprout":64},{"spot":{"x":2,"y":5},"plant":"clover","height":4,"sprout":71},{"spot":{"x":3,"y":5},"plant":"ryegrass","height":6,"sprout":10},{"spot":{"x":4,"y":5},"plant":"ryegrass","height":6,"sprout":21},{"spot":{"x":5,"y":5},"plant":"dandelion","height":4,"sprout":11},{"spot":{"x":6,"y":5},"plant":"ryegrass","height":7,"sprout":4},{"spot":{"x":7,"y":5},"plant":"ryegrass","height":6,"sprout":97},{"spot":{"x":8,"y":5},"plant":"ryegrass","height":8,"sprout":78},{"spot":{"x":9,"y":5},"plant":"ryegrass","height":6,"sprout":64},{"spot":{"x":2,"y":6},"plant":"ryegrass","height":5,"sprout":68},{"spot":{"x":3,"y":6},"plant":"ryegrass","height":5,"sprout":65},{"spot":{"x":4,"y":6},"plant":"ryegrass","height":7,"sprout":89},{"spot":{"x":5,"y":6},"plant":"ryegrass","height":6,"sprout":82},{"spot":{"x":7,"y":6},"plant":"ryegrass","height":6,"sprout":82},{"spot":{"x":8,"y":6},"plant":"ryegrass","height":8,"sprout":12}],"shelters":[{"design":"hutch","spot":{"x":4,"y":3}},{"design":"hutch","spot":{"x":7,"y":3}},{"design":"hutch","spot":{"x":1,"y":3}}]},"pens":1,"kitchen":{"call":"quiet","ticks_left":0,"has_had_squeal":false},"inspection":{"day":29,"squares":32,"fee":1344},"contract":{"terms":"tidy","standing":"content","is_first_season":false,"count":59,"tallies":[]}},{"place":"students","lawn":{"wanted":5,"squares":[{"spot":{"x":2,"y":0},"plant":"ryegrass","height":6,"sprout":64},{"spot":{"x":3,"y":0},"plant":"ryegrass","height":8,"sprout":73},{"spot":{"x":4,"y":0},"plant":"ryegrass","height":6,"sprout":20},{"spot":{"x":5,"y":0},"plant":"ryegrass","height":6,"sprout":80},{"spot":{"x":6,"y":0},"plant":"fescue","height":8,"sprout":8},{"spot":{"x":7,"y":0},"plant":"fescue","height":7,"sprout":41},{"spot":{"x":8,"y":0},"plant":"fescue","height":6,"sprout":94},{"spot":{"x":1,"y":1},"plant":"ryegrass","height":6,"sprout":69},{"spot":{"x":2,"y":1},"plant":"ryegrass","height":5,"sprout":91},{"spot":{"x":3,"y":1},"plant":"dandelion","height":5,"sprout":51},{"spot":{"x":4,"y":1},"plant":"ryegrass","height":6,"sprout":8},{"spot":{"x":5,"y":1},"plant":"ryegrass","height":8,"sprout":98},{"spot":{"x":6,"y":1},"plant":"dandelion","height":5,"sprout":50},{"spot":{"x":7,"y":1},"plant":"ryegrass","height":8,"sprout":17},{"spot":{"x":8,"y":1},"plant":"fescue","height":7,"sprout":38},{"spot":{"x":9,"y":1},"plant":"fescue","height":7,"sprout":28},{"spot":{"x":0,"y":2},"plant":"ryegrass","height":6,"sprout":12},{"spot":{"x":1,"y":2},"plant":"ryegrass","height":6,"sprout":1},{"spot":{"x":2,"y":2},"plant":"ryegrass","height":6,"sprout":2},{"spot":{"x":3,"y":2},"plant":"ryegrass","height":8,"sprout":17},{"spot":{"x":4,"y":2},"plant":"ryegrass","height":8,"sprout":98},{"spot":{"x":5,"y":2},"plant":"ryegrass","height":8,"sprout":98},{"spot":{"x":6,"y":2},"plant":"ryegrass","height":6,"sprout":93},{"spot":{"x":7,"y":2},"plant":"ryegrass","height":6,"sprout":88},{"spot":{"x":8,"y":2},"plant":"ryegrass","height":7,"sprout":74},{"spot":{"x":9,"y":2},"plant":"fescue","height":7,"sprout":19},{"spot":{"x":10,"y":2},"plant":"fescue","height":6,"sprout":90},{"spot":{"x":1,"y":3},"plant":"ryegrass","height":6,"sprout":6},{"spot":{"x":2,"y":3},"plant":"clover","height":5,"sprout":77},{"spot":{"x":3,"y":3},"plant":"ryegrass","height":7,"sprout":94},{"spot":{"x":4,"y":3},"plant":"ryegrass","height":8,"sprout":70},{"spot":{"x":5,"y":3},"plant":"ryegrass","height":6,"sprout":91},{"spot":{"x":6,"y":3},"plant":"ryegrass","height":6,"sprout":6},{"spot":{"x":7,"y":3},"plant":"dandelion","height":5,"sprout":17},{"spot":{"x":8,"y":3},"plant":"ryegrass","height":6,"sprout":65},{"spot":{"x":9,"y":3},"plant":"ryegrass","height":5,"sprout":86},{"spot":{"x":10,"y":3},"plant":"ryegrass","height":8,"sprout":3},{"spot":{"x":0,"y":4},"plant":"ryegrass","height":6,"sprout":10},{"spot":{"x":1,"y":4},"plant":"ryegrass","height":8,"sprout":11},{"spot":{"x":2,"y":4},"plant":"clover","height":5,"sprout":72},{"spot":{"x":3,"y":4},"plant":"clover","height":5,"sprout":44},{"spot":{"x":4,"y":4},"plant":"ryegrass","height":8,"sprout":78},{"spot":{"x":5,"y":4},"plant":"ryegrass","height":6,"sprout":90},{"spot":{"x":6,"y":4},"plant":"ryegrass","height":6,"sprout":82},{"spot":{"x":7,"y":4},"plant":"ryegrass","height":6,"sprout":80},{"spot":{"x":9,"y":4},"plant":"ryegrass","height":8,"sprout":87},{"spot":{"x":10,"y":4},"plant":"ryegrass","height":6,"sprout":69},{"spot":{"x":0,"y":5},"plant":"ryegrass","height":7,"sprout":15},{"spot":{"x":1,"y":5},"plant":"dandelion","height":5,"sprout":0},{"spot":{"x":2,"y":5},"plant":"ryegrass","height":7,"sprout":11},{"spot":{"x":3,"y":5},"plant":"ryegrass","height":8,"sprout":10},{"spot":{"x":4,"y":5},"plant":"ryegrass","height":8,"sprout":21},{"spot":{"x":5,"y":5},"plant":"dandelion","height":5,"sprout":11},{"spot":{"x":6,"y":5},"plant":"ryegrass","height":7,"sprout":4},{"spot":{"x":7,"y":5},"plant":"ryegrass","height":6,"sprout":97},{"spot":{"x":8,"y":5},"plant":"clover","height":5,"sprout":38},{"spot":{"x":9,"y":5},"plant":"clover","height":6,"sprout":24},{"spot":{"x":10,"y":5},"plant":"ryegrass","height":8,"sprout":7},{"spot":{"x":1,"y":6},"plant":"ryegrass","height":7,"sprout":16},{"spot":{"x":2,"y":6},"plant":"ryegrass","height":7,"sprout":68},{"spot":{"x":3,"y":6},"plant":"ryegrass","height":8,"sprout":65},{"spot":{"x":4,"y":6},"plant":"ryegrass","height":8,"sprout":89},{"spot":{"x":5,"y":6},"plant":"ryegrass","height":7,"sprout":82},{"spot":{"x":6,"y":6},"plant":"ryegrass","height":7,"sprout":76},{"spot":{"x":7,"y":6},"plant":"ryegrass","height":7,"sprout":82},{"spot":{"x":8,"y":6},"plant":"ryegrass","height":7,"sprout":12},{"spot":{"x":9,"y":6},"plant":"ryegrass","height":8,"sprout":0}],"shelters":[{"design":"hutch","spot":{"x":4,"y":3}},{"design":"hutch","spot":{"x":7,"y":3}},{"design":"hutch","spot":{"x":1,"y":3}}]},"pens":2,"kitchen":{"call":"quiet","ticks_left":0,"has_had_squeal":false},"inspection":{"day":29,"squares":26,"fee":1248},"contract":{"terms":"tidy","standing":"complaining","is_first_season":false,"count":52,"tallies":[]}}],"loft":3,"reputation":1529,"applicants":[{"characters":[{"name":"Mowgli","temper":"chatty","coat":2},{"name":"Baloo","temper":"bossy","coat":11}]},{"characters":[{"name":"Rhubarb","temper":"bossy","coat":4},{"name":"Custard","temper":"bossy","coat":9}]},{"characters":[{"name":"Flotsam","temper":"mellow","coat":0},{"name":"Jetsam","temper":"chatty","coat":7}]},{"characters":[{"name":"Pomp","temper":"shy","coat":11},{"name":"Circus","temper":"bossy","coat":3}]}],"adverts":3,"absences":[]}