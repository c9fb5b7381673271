{"seed":1,"tick":41,"books":{"cash":5550,"past":[{"day":0,"food":0,"purchases":1600,"fees":1200},{"day":1,"food":80,"purchases":3800,"fees":2280},{"day":2,"food":160,"purchases":0,"fees":2100},{"day":3,"food":160,"purchases":0,"fees":2100},{"day":4,"food":160,"purchases":2000,"fees":2100},{"day":5,"food":160,"purchases":5400,"fees":2800},{"day":6,"food":240,"purchases":3000,"fees":3080},{"day":7,"food":180,"purchases":3000,"fees":3010},{"day":8,"food":180,"purchases":2400,"fees":3640}],"today":{"day":9,"food":240,"purchases":0,"fees":0}},"staff":{"pigs":[{"id":0,"bond":0,"character":{"name":"Pip","temper":"bossy","coat":0},"posting":"cottage","fed_on":9},{"id":1,"bond":0,"character":{"name":"Wheek","temper":"chatty","coat":1},"posting":"cottage","fed_on":9},{"id":2,"bond":2,"character":{"name":"Mowgli","temper":"chatty","coat":5},"posting":"cottage","fed_on":9},{"id":3,"bond":2,"character":{"name":"Baloo","temper":"mellow","coat":4},"posting":"cottage","fed_on":9},{"id":4,"bond":4,"character":{"name":"Maple","temper":"shy","coat":10},"posting":"semi","fed_on":9},{"id":5,"bond":4,"character":{"name":"Pecan","temper":"mellow","coat":9},"posting":"semi","fed_on":9},{"id":6,"bond":6,"character":{"name":"Rhubarb","temper":"mellow","coat":0},"posting":"semi","fed_on":9},{"id":7,"bond":6,"character":{"name":"Custard","temper":"shy","coat":6},"posting":"semi","fed_on":9}]},"motions":[{"at":{"x":-1,"y":3},"activity":"begging","chews":8,"bites":4},{"at":{"x":-1,"y":3},"activity":"begging","chews":12,"bites":4},{"at":{"x":-1,"y":3},"activity":"begging","chews":50,"bites":4},{"at":{"x":-1,"y":3},"activity":"begging","chews":21,"bites":3},{"at":{"x":2,"y":2},"activity":"grazing","goal":{"x":2,"y":2},"chews":54,"bites":3},{"at":{"x":2,"y":3},"activity":"grazing","goal":{"x":2,"y":3},"chews":35,"bites":3},{"at":{"x":1,"y":2},"activity":"grazing","goal":{"x":1,"y":2},"chews":0,"bites":3},{"at":{"x":1,"y":1},"activity":"grazing","goal":{"x":1,"y":1},"chews":28,"bites":3}],"sites":[{"place":"shed","lawn":{"wanted":1,"squares":[],"shelters":[]},"pens":1,"kitchen":{"call":"quiet","ticks_left":0,"has_had_squeal":false},"inspection":{"day":8,"squares":0,"fee":0}},{"place":"cottage","lawn":{"wanted":3,"squares":[{"spot":{"x":3,"y":0},"plant":"fescue","height":3,"sprout":93},{"spot":{"x":4,"y":0},"plant":"fescue","height":3,"sprout":40},{"spot":{"x":5,"y":0},"plant":"fescue","height":4,"sprout":0},{"spot":{"x":6,"y":0},"plant":"fescue","height":4,"sprout":2},{"spot":{"x":0,"y":1},"plant":"fescue","height":4,"sprout":17},{"spot":{"x":1,"y":1},"plant":"ryegrass","height":4,"sprout":26},{"spot":{"x":2,"y":1},"plant":"ryegrass","height":4,"sprout":48},{"spot":{"x":3,"y":1},"plant":"ryegrass","height":3,"sprout":72},{"spot":{"x":4,"y":1},"plant":"ryegrass","height":3,"sprout":65},{"spot":{"x":5,"y":1},"plant":"fescue","height":4,"sprout":18},{"spot":{"x":6,"y":1},"plant":"fescue","height":4,"sprout":34},{"spot":{"x":7,"y":1},"plant":"fescue","height":3,"sprout":37},{"spot":{"x":0,"y":2},"plant":"ryegrass","height":3,"sprout":69},{"spot":{"x":1,"y":2},"plant":"ryegrass","height":3,"sprout":58},{"spot":{"x":2,"y":2},"plant":"dandelion","height":3,"sprout":88},{"spot":{"x":3,"y":2},"plant":"ryegrass","height":3,"sprout":74},{"spot":{"x":4,"y":2},"plant":"ryegrass","height":3,"sprout":55},{"spot":{"x":5,"y":2},"plant":"ryegrass","height":3,"sprout":55},{"spot":{"x":6,"y":2},"plant":"ryegrass","height":4,"sprout":50},{"spot":{"x":7,"y":2},"plant":"fescue","height":4,"sprout":8},{"spot":{"x":8,"y":2},"plant":"fescue","height":6,"sprout":94},{"spot":{"x":1,"y":3},"plant":"ryegrass","height":3,"sprout":63},{"spot":{"x":2,"y":3},"plant":"ryegrass","height":3,"sprout":74},{"spot":{"x":3,"y":3},"plant":"ryegrass","height":3,"sprout":51},{"spot":{"x":4,"y":3},"plant":"ryegrass","height":3,"sprout":27},{"spot":{"x":5,"y":3},"plant":"clover","height":3,"sprout":38},{"spot":{"x":6,"y":3},"plant":"clover","height":3,"sprout":53},{"spot":{"x":7,"y":3},"plant":"ryegrass","height":3,"sprout":38},{"spot":{"x":8,"y":3},"plant":"fescue","height":7,"sprout":85},{"spot":{"x":0,"y":4},"plant":"ryegrass","height":4,"sprout":67},{"spot":{"x":1,"y":4},"plant":"ryegrass","height":3,"sprout":68},{"spot":{"x":2,"y":4},"plant":"ryegrass","height":3,"sprout":69},{"spot":{"x":3,"y":4},"plant":"ryegrass","height":3,"sprout":41},{"spot":{"x":4,"y":4},"plant":"clover","height":3,"sprout":25},{"spot":{"x":5,"y":4},"plant":"ryegrass","height":3,"sprout":47},{"spot":{"x":6,"y":4},"plant":"ryegrass","height":3,"sprout":39},{"spot":{"x":7,"y":4},"plant":"dandelion","height":3,"sprout":66},{"spot":{"x":8,"y":4},"plant":"ryegrass","height":8,"sprout":49},{"spot":{"x":3,"y":5},"plant":"ryegrass","height":8,"sprout":67},{"spot":{"x":4,"y":5},"plant":"ryegrass","height":3,"sprout":78},{"spot":{"x":5,"y":5},"plant":"ryegrass","height":3,"sprout":32},{"spot":{"x":6,"y":5},"plant":"ryegrass","height":3,"sprout":61},{"spot":{"x":7,"y":5},"plant":"fescue","height":7,"sprout":17}],"shelters":[{"design":"igloo","spot":{"x":5,"y":3}},{"design":"igloo","spot":{"x":1,"y":2}},{"design":"igloo","spot":{"x":5,"y":0}}]},"pens":1,"kitchen":{"call":"fridge","ticks_left":8,"has_had_squeal":true},"inspection":{"day":8,"squares":35,"fee":2100}},{"place":"semi","lawn":{"wanted":4,"squares":[{"spot":{"x":2,"y":0},"plant":"ryegrass","height":8,"sprout":1},{"spot":{"x":3,"y":0},"plant":"ryegrass","height":8,"sprout":10},{"spot":{"x":4,"y":0},"plant":"ryegrass","height":8,"sprout":57},{"spot":{"x":5,"y":0},"plant":"fescue","height":6,"sprout":80},{"spot":{"x":6,"y":0},"plant":"fescue","height":6,"sprout":82},{"spot":{"x":1,"y":1},"plant":"ryegrass","height":5,"sprout":6},{"spot":{"x":2,"y":1},"plant":"ryegrass","height":5,"sprout":28},{"spot":{"x":3,"y":1},"plant":"dandelion","height":4,"sprout":1},{"spot":{"x":4,"y":1},"plant":"ryegrass","height":8,"sprout":45},{"spot":{"x":5,"y":1},"plant":"ryegrass","height":8,"sprout":35},{"spot":{"x":6,"y":1},"plant":"fescue","height":7,"sprout":14},{"spot":{"x":0,"y":2},"plant":"ryegrass","height":8,"sprout":49},{"spot":{"x":1,"y":2},"plant":"ryegrass","height":4,"sprout":38},{"spot":{"x":2,"y":2},"plant":"ryegrass","height":5,"sprout":39},{"spot":{"x":3,"y":2},"plant":"dandelion","height":4,"sprout":3},{"spot":{"x":4,"y":2},"plant":"ryegrass","height":5,"sprout":35},{"spot":{"x":5,"y":2},"plant":"ryegrass","height":8,"sprout":35},{"spot":{"x":6,"y":2},"plant":"ryegrass","height":8,"sprout":30},{"spot":{"x":7,"y":2},"plant":"fescue","height":6,"sprout":88},{"spot":{"x":8,"y":2},"plant":"fescue","height":6,"sprout":74},{"spot":{"x":9,"y":2},"plant":"fescue","height":6,"sprout":93},{"spot":{"x":1,"y":3},"plant":"ryegrass","height":4,"sprout":43},{"spot":{"x":2,"y":3},"plant":"ryegrass","height":6,"sprout":54},{"spot":{"x":3,"y":3},"plant":"ryegrass","height":5,"sprout":31},{"spot":{"x":4,"y":3},"plant":"ryegrass","height":5,"sprout":7},{"spot":{"x":5,"y":3},"plant":"ryegrass","height":6,"sprout":28},{"spot":{"x":6,"y":3},"plant":"dandelion","height":4,"sprout":92},{"spot":{"x":7,"y":3},"plant":"ryegrass","height":8,"sprout":18},{"spot":{"x":8,"y":3},"plant":"ryegrass","height":8,"sprout":2},{"spot":{"x":9,"y":3},"plant":"fescue","height":6,"sprout":86},{"spot":{"x":0,"y":4},"plant":"ryegrass","height":5,"sprout":47},{"spot":{"x":1,"y":4},"plant":"ryegrass","height":5,"sprout":48},{"spot":{"x":2,"y":4},"plant":"clover","height":4,"sprout":59},{"spot":{"x":3,"y":4},"plant":"clover","height":4,"sprout":31},{"spot":{"x":4,"y":4},"plant":"ryegrass","height":8,"sprout":15},{"spot":{"x":5,"y":4},"plant":"ryegrass","height":5,"sprout":27},{"spot":{"x":6,"y":4},"plant":"ryegrass","height":6,"sprout":19},{"spot":{"x":7,"y":4},"plant":"ryegrass","height":8,"sprout":17},{"spot":{"x":8,"y":4},"plant":"dandelion","height":8,"sprout":78},{"spot":{"x":9,"y":4},"plant":"ryegrass","height":8,"sprout":24},{"spot":{"x":0,"y":5},"plant":"ryegrass","height":5,"sprout":52},{"spot":{"x":1,"y":5},"plant":"ryegrass","height":5,"sprout":1},{"spot":{"x":2,"y":5},"plant":"clover","height":4,"sprout":58},{"spot":{"x":3,"y":5},"plant":"ryegrass","height":8,"sprout":47},{"spot":{"x":4,"y":5},"plant":"ryegrass","height":5,"sprout":58},{"spot":{"x":5,"y":5},"plant":"dandelion","height":4,"sprout":61},{"spot":{"x":6,"y":5},"plant":"ryegrass","height":6,"sprout":41},{"spot":{"x":7,"y":5},"plant":"ryegrass","height":8,"sprout":34},{"spot":{"x":8,"y":5},"plant":"ryegrass","height":8,"sprout":15},{"spot":{"x":9,"y":5},"plant":"ryegrass","height":8,"sprout":1},{"spot":{"x":2,"y":6},"plant":"ryegrass","height":5,"sprout":5},{"spot":{"x":3,"y":6},"plant":"ryegrass","height":5,"sprout":2},{"spot":{"x":4,"y":6},"plant":"ryegrass","height":8,"sprout":26},{"spot":{"x":5,"y":6},"plant":"ryegrass","height":8,"sprout":19},{"spot":{"x":7,"y":6},"plant":"ryegrass","height":8,"sprout":19},{"spot":{"x":8,"y":6},"plant":"ryegrass","height":8,"sprout":49}],"shelters":[{"design":"hutch","spot":{"x":4,"y":3}},{"design":"hutch","spot":{"x":7,"y":3}},{"design":"hutch","spot":{"x":1,"y":3}}]},"pens":1,"kitchen":{"call":"quiet","ticks_left":0,"has_had_squeal":false},"inspection":{"day":8,"squares":22,"fee":1540}}],"loft":0,"reputation":362,"applicants":[{"characters":[{"name":"Sage","temper":"shy","coat":11},{"name":"Onion","temper":"bossy","coat":6}]},{"characters":[{"name":"Nook","temper":"bossy","coat":5},{"name":"Cranny","temper":"chatty","coat":1}]},{"characters":[{"name":"Fish","temper":"bossy","coat":4},{"name":"Chips","temper":"chatty","coat":5}]},{"characters":[{"name":"Bernard","temper":"chatty","coat":0}]}],"adverts":1}
