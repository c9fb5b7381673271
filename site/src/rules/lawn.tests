import ./grass { Plant }

fn square(x: Int, plant: Plant, height: Height) -> Square {
  Square { spot: Spot { x, y: 0 }, plant, height }
}

// One row of squares, for a client who wants 3 cm. An igloo at its left end reaches the first
// three.
fn strip(squares: List<Square>) -> Lawn {
  Lawn { wanted: 3, squares, shelters: [Shelter { design: :igloo, spot: Spot { x: 0, y: 0 } }] }
}

expect Design.all.map(design => design.squares_reached()) == [9, 21, 37]

test "the tastiest squares are the best of those in reach" {
  lawn = strip([
    square(0, :ryegrass, 4),
    square(1, :fescue, 7),
    square(2, :ryegrass, 6),
    square(3, :dandelion, 5),
  ])
  expect lawn.tastiest() == [0, 2]
}

test "tall patches and finished grass are ignored" {
  lawn = strip([square(0, :dandelion, 8), square(1, :ryegrass, 3), square(2, :clover, 2)])
  expect lawn.tastiest() == []
}

test "finished clover is eaten only when nothing is too long" {
  expect strip([square(0, :clover, 3), square(1, :fescue, 4)]).tastiest() == [1]
  expect strip([square(0, :clover, 3), square(1, :fescue, 3)]).tastiest() == [0]
}

test "a survey puts each square in one group" {
  heights: List<Height> = [3, 3, 3, 3, 2, 0, 4, 5, 7, 8]
  lawn = strip(List.filled_by(heights.size, x => square(x, :fescue, heights[x])))
  expect lawn.survey() == Survey { right: 4, short: 2, long: 3, tall: 1 }
}

test "each plant regrows at its own rate, and stops when it's tall" {
  var lawn = strip(Plant.all.map(plant => square(Int(plant), plant, 1)))
  for _ in 0..4 { lawn.grow(100) }
  expect lawn.squares.map(it => Int(it.height)) == [2, 3, 4, 5]
  for _ in 0..4 { lawn.grow(150) }
  expect lawn.squares.map(it => Int(it.height)) == [4, 6, 8, 8]
}

test "shears cut only the tall patches that are in reach" {
  var lawn = strip([square(0, :clover, 8), square(1, :clover, 7), square(3, :clover, 8)])
  lawn.shear()
  expect lawn.squares.map(it => Int(it.height)) == [6, 7, 8]
}
