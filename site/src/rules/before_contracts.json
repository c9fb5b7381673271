{"seed":1,"tick":30,"books":{"cash":146620,"past":[{"day":0,"food":0,"purchases":1600,"fees":1200},{"day":1,"food":80,"purchases":3800,"fees":2280},{"day":2,"food":160,"purchases":0,"fees":2100},{"day":3,"food":160,"purchases":0,"fees":2100},{"day":4,"food":160,"purchases":2000,"fees":2100},{"day":5,"food":160,"purchases":5400,"fees":2800},{"day":6,"food":240,"purchases":3000,"fees":3080},{"day":7,"food":180,"purchases":3000,"fees":3010},{"day":8,"food":180,"purchases":2400,"fees":3640},{"day":9,"food":240,"purchases":0,"fees":3920},{"day":10,"food":240,"purchases":0,"fees":4060},{"day":11,"food":240,"purchases":0,"fees":4200},{"day":12,"food":240,"purchases":0,"fees":4340},{"day":13,"food":240,"purchases":4200,"fees":4410},{"day":14,"food":400,"purchases":0,"fees":4270},{"day":15,"food":400,"purchases":0,"fees":4410},{"day":16,"food":400,"purchases":1100,"fees":5320},{"day":17,"food":400,"purchases":0,"fees":5460},{"day":18,"food":400,"purchases":0,"fees":5950},{"day":19,"food":400,"purchases":0,"fees":5810},{"day":20,"food":400,"purchases":0,"fees":5600},{"day":21,"food":3200,"purchases":0,"fees":0},{"day":22,"food":3200,"purchases":0,"fees":0},{"day":23,"food":3200,"purchases":0,"fees":0},{"day":24,"food":3200,"purchases":0,"fees":0},{"day":25,"food":3200,"purchases":0,"fees":0},{"day":26,"food":3200,"purchases":0,"fees":0},{"day":27,"food":3200,"purchases":0,"fees":0},{"day":28,"food":320,"purchases":0,"fees":3680},{"day":29,"food":320,"purchases":0,"fees":4970},{"day":30,"food":320,"purchases":0,"fees":4830},{"day":31,"food":320,"purchases":0,"fees":5390},{"day":32,"food":320,"purchases":0,"fees":5250},{"day":33,"food":320,"purchases":0,"fees":4270},{"day":34,"food":320,"purchases":0,"fees":5180},{"day":35,"food":240,"purchases":0,"fees":4830},{"day":36,"food":240,"purchases":0,"fees":4340},{"day":37,"food":240,"purchases":0,"fees":4620},{"day":38,"food":240,"purchases":0,"fees":4620},{"day":39,"food":240,"purchases":0,"fees":4340},{"day":40,"food":240,"purchases":0,"fees":4620},{"day":41,"food":240,"purchases":3600,"fees":4900},{"day":42,"food":400,"purchases":0,"fees":4310},{"day":43,"food":400,"purchases":0,"fees":4550},{"day":44,"food":400,"purchases":700,"fees":5320},{"day":45,"food":400,"purchases":0,"fees":4760},{"day":46,"food":400,"purchases":0,"fees":5600},{"day":47,"food":400,"purchases":0,"fees":5600},{"day":48,"food":400,"purchases":0,"fees":5810},{"day":49,"food":3200,"purchases":0,"fees":0},{"day":50,"food":3200,"purchases":0,"fees":0},{"day":51,"food":3200,"purchases":0,"fees":0},{"day":52,"food":3200,"purchases":0,"fees":0},{"day":53,"food":3200,"purchases":0,"fees":0},{"day":54,"food":3200,"purchases":0,"fees":0},{"day":55,"food":3200,"purchases":0,"fees":0},{"day":56,"food":320,"purchases":0,"fees":3620},{"day":57,"food":320,"purchases":0,"fees":4900},{"day":58,"food":320,"purchases":0,"fees":4900},{"day":59,"food":320,"purchases":0,"fees":5390},{"day":60,"food":320,"purchases":0,"fees":5250},{"day":61,"food":320,"purchases":0,"fees":5320},{"day":62,"food":320,"purchases":0,"fees":5530},{"day":63,"food":240,"purchases":0,"fees":5110},{"day":64,"food":240,"purchases":0,"fees":5250},{"day":65,"food":240,"purchases":0,"fees":4340}],"today":{"day":66,"food":240,"purchases":0,"fees":0}},"staff":{"pigs":[{"id":0,"bond":0,"character":{"name":"Pip","temper":"bossy","coat":0},"posting":"cottage","fed_on":66},{"id":1,"bond":0,"character":{"name":"Wheek","temper":"chatty","coat":1},"posting":"cottage","fed_on":66},{"id":2,"bond":2,"character":{"name":"Mowgli","temper":"chatty","coat":5},"posting":"cottage","fed_on":66},{"id":3,"bond":2,"character":{"name":"Baloo","temper":"mellow","coat":4},"posting":"cottage","fed_on":66},{"id":4,"bond":4,"character":{"name":"Maple","temper":"shy","coat":10},"posting":"semi","fed_on":66},{"id":5,"bond":4,"character":{"name":"Pecan","temper":"mellow","coat":9},"posting":"semi","fed_on":66},{"id":6,"bond":6,"character":{"name":"Rhubarb","temper":"mellow","coat":0},"posting":"semi","fed_on":66},{"id":7,"bond":6,"character":{"name":"Custard","temper":"shy","coat":6},"posting":"semi","fed_on":66}]},"motions":[{"at":{"x":1,"y":4},"activity":"grazing","goal":{"x":1,"y":4},"chews":8,"bites":4},{"at":{"x":2,"y":3},"activity":"grazing","goal":{"x":2,"y":3},"chews":6,"bites":3},{"at":{"x":3,"y":3},"activity":"walking","goal":{"x":3,"y":3},"chews":28,"bites":2},{"at":{"x":3,"y":2},"activity":"walking","goal":{"x":3,"y":2},"chews":0,"bites":2},{"at":{"x":2,"y":4},"activity":"grazing","goal":{"x":2,"y":4},"chews":18,"bites":2},{"at":{"x":3,"y":4},"activity":"grazing","goal":{"x":3,"y":4},"chews":28,"bites":2},{"at":{"x":2,"y":5},"activity":"grazing","goal":{"x":2,"y":5},"chews":49,"bites":1},{"at":{"x":2,"y":4},"activity":"grazing","goal":{"x":2,"y":4},"chews":31,"bites":2}],"sites":[{"place":"shed","lawn":{"wanted":1,"squares":[],"shelters":[]},"pens":1,"kitchen":{"call":"quiet","ticks_left":0,"has_had_squeal":false},"inspection":{"day":65,"squares":0,"fee":0}},{"place":"cottage","lawn":{"wanted":3,"squares":[{"spot":{"x":3,"y":0},"plant":"fescue","height":4,"sprout":30},{"spot":{"x":4,"y":0},"plant":"fescue","height":3,"sprout":77},{"spot":{"x":5,"y":0},"plant":"fescue","height":3,"sprout":37},{"spot":{"x":6,"y":0},"plant":"fescue","height":3,"sprout":39},{"spot":{"x":0,"y":1},"plant":"fescue","height":3,"sprout":54},{"spot":{"x":1,"y":1},"plant":"ryegrass","height":3,"sprout":94},{"spot":{"x":2,"y":1},"plant":"ryegrass","height":3,"sprout":16},{"spot":{"x":3,"y":1},"plant":"ryegrass","height":3,"sprout":40},{"spot":{"x":4,"y":1},"plant":"ryegrass","height":4,"sprout":33},{"spot":{"x":5,"y":1},"plant":"fescue","height":3,"sprout":55},{"spot":{"x":6,"y":1},"plant":"fescue","height":3,"sprout":71},{"spot":{"x":7,"y":1},"plant":"fescue","height":3,"sprout":74},{"spot":{"x":0,"y":2},"plant":"ryegrass","height":3,"sprout":37},{"spot":{"x":1,"y":2},"plant":"ryegrass","height":3,"sprout":26},{"spot":{"x":2,"y":2},"plant":"dandelion","height":3,"sprout":13},{"spot":{"x":3,"y":2},"plant":"ryegrass","height":4,"sprout":42},{"spot":{"x":4,"y":2},"plant":"ryegrass","height":4,"sprout":23},{"spot":{"x":5,"y":2},"plant":"ryegrass","height":4,"sprout":23},{"spot":{"x":6,"y":2},"plant":"ryegrass","height":4,"sprout":18},{"spot":{"x":7,"y":2},"plant":"fescue","height":3,"sprout":45},{"spot":{"x":8,"y":2},"plant":"fescue","height":7,"sprout":31},{"spot":{"x":1,"y":3},"plant":"ryegrass","height":3,"sprout":31},{"spot":{"x":2,"y":3},"plant":"ryegrass","height":3,"sprout":42},{"spot":{"x":3,"y":3},"plant":"ryegrass","height":4,"sprout":19},{"spot":{"x":4,"y":3},"plant":"ryegrass","height":3,"sprout":95},{"spot":{"x":5,"y":3},"plant":"clover","height":3,"sprout":31},{"spot":{"x":6,"y":3},"plant":"clover","height":3,"sprout":46},{"spot":{"x":7,"y":3},"plant":"ryegrass","height":4,"sprout":6},{"spot":{"x":8,"y":3},"plant":"fescue","height":8,"sprout":22},{"spot":{"x":0,"y":4},"plant":"ryegrass","height":3,"sprout":35},{"spot":{"x":1,"y":4},"plant":"ryegrass","height":3,"sprout":36},{"spot":{"x":2,"y":4},"plant":"ryegrass","height":4,"sprout":37},{"spot":{"x":3,"y":4},"plant":"ryegrass","height":4,"sprout":9},{"spot":{"x":4,"y":4},"plant":"clover","height":3,"sprout":18},{"spot":{"x":5,"y":4},"plant":"ryegrass","height":4,"sprout":15},{"spot":{"x":6,"y":4},"plant":"ryegrass","height":4,"sprout":7},{"spot":{"x":7,"y":4},"plant":"dandelion","height":3,"sprout":91},{"spot":{"x":8,"y":4},"plant":"ryegrass","height":8,"sprout":17},{"spot":{"x":3,"y":5},"plant":"ryegrass","height":8,"sprout":35},{"spot":{"x":4,"y":5},"plant":"ryegrass","height":4,"sprout":46},{"spot":{"x":5,"y":5},"plant":"ryegrass","height":4,"sprout":0},{"spot":{"x":6,"y":5},"plant":"ryegrass","height":4,"sprout":29},{"spot":{"x":7,"y":5},"plant":"fescue","height":7,"sprout":54}],"shelters":[{"design":"igloo","spot":{"x":5,"y":3}},{"design":"igloo","spot":{"x":1,"y":2}},{"design":"igloo","spot":{"x":5,"y":0}}]},"pens":1,"kitchen":{"call":"quiet","ticks_left":0,"has_had_squeal":true},"inspection":{"day":65,"squares":35,"fee":2100}},{"place":"semi","lawn":{"wanted":4,"squares":[{"spot":{"x":2,"y":0},"plant":"ryegrass","height":4,"sprout":89},{"spot":{"x":3,"y":0},"plant":"ryegrass","height":4,"sprout":98},{"spot":{"x":4,"y":0},"plant":"ryegrass","height":5,"sprout":45},{"spot":{"x":5,"y":0},"plant":"fescue","height":6,"sprout":37},{"spot":{"x":6,"y":0},"plant":"fescue","height":6,"sprout":39},{"spot":{"x":1,"y":1},"plant":"ryegrass","height":4,"sprout":94},{"spot":{"x":2,"y":1},"plant":"ryegrass","height":5,"sprout":16},{"spot":{"x":3,"y":1},"plant":"dandelion","height":4,"sprout":26},{"spot":{"x":4,"y":1},"plant":"ryegrass","height":5,"sprout":33},{"spot":{"x":5,"y":1},"plant":"ryegrass","height":5,"sprout":23},{"spot":{"x":6,"y":1},"plant":"fescue","height":6,"sprout":71},{"spot":{"x":0,"y":2},"plant":"ryegrass","height":5,"sprout":37},{"spot":{"x":1,"y":2},"plant":"ryegrass","height":5,"sprout":26},{"spot":{"x":2,"y":2},"plant":"ryegrass","height":5,"sprout":27},{"spot":{"x":3,"y":2},"plant":"dandelion","height":4,"sprout":28},{"spot":{"x":4,"y":2},"plant":"ryegrass","height":5,"sprout":23},{"spot":{"x":5,"y":2},"plant":"ryegrass","height":6,"sprout":23},{"spot":{"x":6,"y":2},"plant":"ryegrass","height":6,"sprout":18},{"spot":{"x":7,"y":2},"plant":"fescue","height":7,"sprout":45},{"spot":{"x":8,"y":2},"plant":"fescue","height":8,"sprout":31},{"spot":{"x":9,"y":2},"plant":"fescue","height":8,"sprout":50},{"spot":{"x":1,"y":3},"plant":"ryegrass","height":5,"sprout":31},{"spot":{"x":2,"y":3},"plant":"ryegrass","height":5,"sprout":42},{"spot":{"x":3,"y":3},"plant":"ryegrass","height":5,"sprout":19},{"spot":{"x":4,"y":3},"plant":"ryegrass","height":4,"sprout":95},{"spot":{"x":5,"y":3},"plant":"ryegrass","height":6,"sprout":16},{"spot":{"x":6,"y":3},"plant":"dandelion","height":4,"sprout":17},{"spot":{"x":7,"y":3},"plant":"ryegrass","height":6,"sprout":6},{"spot":{"x":8,"y":3},"plant":"ryegrass","height":6,"sprout":90},{"spot":{"x":9,"y":3},"plant":"fescue","height":8,"sprout":43},{"spot":{"x":0,"y":4},"plant":"ryegrass","height":5,"sprout":35},{"spot":{"x":1,"y":4},"plant":"ryegrass","height":5,"sprout":36},{"spot":{"x":2,"y":4},"plant":"clover","height":5,"sprout":52},{"spot":{"x":3,"y":4},"plant":"clover","height":5,"sprout":24},{"spot":{"x":4,"y":4},"plant":"ryegrass","height":5,"sprout":3},{"spot":{"x":5,"y":4},"plant":"ryegrass","height":6,"sprout":15},{"spot":{"x":6,"y":4},"plant":"ryegrass","height":6,"sprout":7},{"spot":{"x":7,"y":4},"plant":"ryegrass","height":6,"sprout":5},{"spot":{"x":8,"y":4},"plant":"dandelion","height":4,"sprout":3},{"spot":{"x":9,"y":4},"plant":"ryegrass","height":6,"sprout":12},{"spot":{"x":0,"y":5},"plant":"ryegrass","height":5,"sprout":40},{"spot":{"x":1,"y":5},"plant":"ryegrass","height":4,"sprout":89},{"spot":{"x":2,"y":5},"plant":"clover","height":5,"sprout":51},{"spot":{"x":3,"y":5},"plant":"ryegrass","height":5,"sprout":35},{"spot":{"x":4,"y":5},"plant":"ryegrass","height":5,"sprout":46},{"spot":{"x":5,"y":5},"plant":"dandelion","height":4,"sprout":86},{"spot":{"x":6,"y":5},"plant":"ryegrass","height":6,"sprout":29},{"spot":{"x":7,"y":5},"plant":"ryegrass","height":6,"sprout":22},{"spot":{"x":8,"y":5},"plant":"ryegrass","height":8,"sprout":3},{"spot":{"x":9,"y":5},"plant":"ryegrass","height":6,"sprout":89},{"spot":{"x":2,"y":6},"plant":"ryegrass","height":4,"sprout":93},{"spot":{"x":3,"y":6},"plant":"ryegrass","height":4,"sprout":90},{"spot":{"x":4,"y":6},"plant":"ryegrass","height":6,"sprout":14},{"spot":{"x":5,"y":6},"plant":"ryegrass","height":6,"sprout":7},{"spot":{"x":7,"y":6},"plant":"ryegrass","height":6,"sprout":7},{"spot":{"x":8,"y":6},"plant":"ryegrass","height":8,"sprout":37}],"shelters":[{"design":"hutch","spot":{"x":4,"y":3}},{"design":"hutch","spot":{"x":7,"y":3}},{"design":"hutch","spot":{"x":1,"y":3}}]},"pens":1,"kitchen":{"call":"quiet","ticks_left":0,"has_had_squeal":false},"inspection":{"day":65,"squares":32,"fee":2240}}],"loft":1,"reputation":3564,"applicants":[{"characters":[{"name":"Sage","temper":"shy","coat":11},{"name":"Onion","temper":"bossy","coat":6}]},{"characters":[{"name":"Nook","temper":"bossy","coat":5},{"name":"Cranny","temper":"chatty","coat":1}]},{"characters":[{"name":"Fish","temper":"bossy","coat":4},{"name":"Chips","temper":"chatty","coat":5}]},{"characters":[{"name":"Bernard","temper":"chatty","coat":0}]}],"adverts":1}