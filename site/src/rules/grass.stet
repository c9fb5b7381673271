// A square of grass: how it grows, and how good it tastes.
import json { Json }
import ./specs/grazing_spec

// Heights are in centimeters. Grass that reaches this one is too tough to eat, and stops growing.
pub const tall = 8

pub type Height = Int where 0 <= it <= tall

// A place in a garden, counted in squares from its top left corner.
pub data Spot { x: Int, y: Int }
pub Spot is Json

// Every garden fits well within this, with its kitchen door.
pub type Coordinate = Int where -99 <= it <= 99

pub spec fn Spot.is_in_range(self) -> Bool { -99 <= @x <= 99 and -99 <= @y <= 99 }

// How many steps apart two spots are, for someone who can also walk diagonally.
pub fn Spot.steps_to(self, other: Spot) -> Int {
  claim result == grazing_spec.steps(self, other)

  max((@x - other.x).abs(), (@y - other.y).abs())
}

// `growth` is in hundredths of a centimeter, for an ordinary spring night.
pub table Plant | label: Str  | flavor: Int | growth: Int | habit: Str {
  fescue        | "Fescue"    | 2           | 30          | "Dull, and slow to regrow."
  ryegrass      | "Ryegrass"  | 3           | 55          | "Plain, honest grass."
  clover        | "Clover"    | 4           | 75          | "So good that idle staff eat it too short."
  dandelion     | "Dandelion" | 5           | 100         | "The tastiest of all, and the fastest to regrow."
}

pub Plant is Json

// Growth that hasn't yet added up to a whole centimeter, in hundredths.
pub type Sprout = Int where 0 <= it < 100

// How well things grow tonight, as a percentage of an ordinary spring night.
pub type Vigor = Int where 0 <= it <= 300

pub data Square { spot: Spot, plant: Plant, height: Height, sprout: Sprout = 0 }
pub Square is Json

pub fn Square.is_tall(self) -> Bool { @height == tall }

// Zero means that nobody will eat it. The staff are trained to stop at the height that the client
// wants, but when there's nothing better they can't resist one more bite of clover.
pub fn Square.taste(self, wanted: Height) -> Int {
  claim result == grazing_spec.taste(@plant, @height, wanted)

  if @is_tall() or @height == 0 { return 0 }
  if @height > wanted { return @plant.flavor }
  if @height == wanted and @plant == :clover { 1 } else { 0 }
}

pub fn Square.grow(edit self, vigor: Vigor) {
  claim @height >= old @height

  grown = @sprout + @plant.growth * vigor / 100
  @height = min(@height + grown / 100, tall)
  @sprout = grown % 100
}

expect Spot { x: 2, y: 5 }.steps_to(Spot { x: 3, y: 4 }) == 1
expect Spot { x: 2, y: 5 }.steps_to(Spot { x: 2, y: 3 }) == 2
expect Spot { x: 2, y: 5 }.steps_to(Spot { x: -1, y: 6 }) == 3
