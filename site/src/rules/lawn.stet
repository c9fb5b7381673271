// A client's lawn: its squares, the shelters that stand on it, and what it's worth at inspection.
import json { Json }
import ./grass { Height, Spot, Square, Vigor, tall }
import ./specs/grazing_spec { has_food, is_best_on, is_in_reach }
import ./specs/order_spec { is_sheared }

// Shears leave a tall patch at this height, which the staff will eat.
pub const sheared_height = 6

// A shelter reaches each square whose distance from it, squared, is at most `reach`. Prices are in
// cents, as all money is.
pub table Design | label: Str | reach: Int | price: Int {
  box            | "Box"      | 2          | 500
  igloo          | "Igloo"    | 5          | 1400
  hutch          | "Hutch"    | 10         | 3000
}

pub Design is Json

pub fn Design.resale(self) -> Int { @price / 2 }

pub data Shelter { design: Design, spot: Spot }
pub Shelter is Json

pub fn Shelter.reaches(self, spot: Spot) -> Bool {
  (across, down) = (spot.x - @spot.x, spot.y - @spot.y)
  across * across + down * down <= @design.reach
}

pub fn Design.squares_reached(self) -> Int {
  shelter = Shelter { design: self, spot: Spot { x: 4, y: 4 } }
  List.filled_by(81, at => Spot { x: at % 9, y: at / 9 }).count(spot => shelter.reaches(spot))
}

pub data Lawn { wanted: Height, squares: List<Square>, shelters: List<Shelter> = [] }
pub Lawn is Json

pub spec fn Lawn.is_in_range(self) -> Bool {
  (every square in @squares { square.spot.is_in_range() })
    and (every shelter in @shelters { shelter.spot.is_in_range() })
}

pub spec fn Lawn.is_bare(self) -> Bool {
  every square in @squares { square.height == 0 }
}

pub fn Lawn.square_at(self, spot: Spot) -> Square? {
  @squares.first_where(square => square.spot == spot)
}

pub fn Lawn.shelter_at(self, spot: Spot) -> Shelter? {
  @shelters.first_where(shelter => shelter.spot == spot)
}

// What all its shelters would sell for.
pub fn Lawn.resale(self) -> Int { @shelters.sum(shelter => shelter.design.resale()) }

pub fn Lawn.has_room_at(self, spot: Spot) -> Bool {
  @square_at(spot) is not none and @shelter_at(spot) is none
}

pub fn Lawn.is_sheltered(self, spot: Spot) -> Bool {
  claim result == is_in_reach(self, spot)

  @shelters.any(shelter => shelter.reaches(spot))
}

// No square, however tasty, is worth being caught in the open for.
pub fn Lawn.appeal(self, square: Square) -> Int {
  if @is_sheltered(square.spot) { square.taste(@wanted) } else { 0 }
}

// The positions in `squares` of all those that tie for tastiest within reach of a shelter.
pub fn Lawn.tastiest(self) -> List<Int> {
  claim every at in result { @is_tastiest(at) }
  claim every at in 0..@squares.size {
    if @is_tastiest(at) { result.has(at) }
  }

  claim if has_food(self) { not result.is_empty() }

  appeals = @squares.map(square => @appeal(square))
  best = appeals.max() else 0
  var found = List<Int>()
  for at, appeal in appeals {
    if appeal > 0 and appeal == best { found.push(at) }
  }

  found
}

pub spec fn Lawn.is_tastiest(self, at: Int) -> Bool {
  0 <= at < @squares.size and is_best_on(self, @squares[at], @squares[at].height)
}

// How the squares measure up to what the client asked for. `long` leaves out the tall ones.
pub data Survey { right: Int, short: Int, long: Int, tall: Int }

pub fn Lawn.survey(self) -> Survey {
  Survey {
    right: @squares.count(square => square.height == @wanted),
    short: @squares.count(square => square.height < @wanted),
    long: @squares.count(square => @wanted < square.height < tall),
    tall: @squares.count(square => square.is_tall()),
  }
}

pub fn Lawn.grow(edit self, vigor: Vigor) {
  for edit square in @squares { square.grow(vigor) }
}

// Shears are only used within reach of a shelter, since elsewhere the grass would just grow back.
fn Lawn.needs_shears(self, square: Square) -> Bool {
  square.is_tall() and @is_sheltered(square.spot)
}

pub fn Lawn.patches_to_shear(self) -> Int { @squares.count(square => @needs_shears(square)) }

pub fn Lawn.shear(edit self) {
  claim is_sheared(old self, old @squares, @squares)

  for at in 0..@squares.size {
    if @needs_shears(@squares[at]) { @squares[at].height = sheared_height }
  }
}
