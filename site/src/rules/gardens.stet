// The layout of each garden. The kitchen is always just beyond its left edge.
import ./grass { Coordinate, Plant, Spot, Square, tall }
import ./luck
import ./places { Place }

// What a square holds if it isn't grass. Guinea pigs are small enough to go through any of it.
pub type Scenery = flowers | vegetables | paving | shrub | ornament | straw

type Extent = Coordinate where it > 0

pub data Garden { columns: Extent, rows: Extent, scenery: List<(Spot, Scenery)> }

pub fn garden(place: Place) -> Garden {
  rows = plan(place).lines()
  scenery = marks(place).filter_map(((spot, mark)) => scenery_for(mark).map(kind => (spot, kind)))
  Garden { columns: rows[0].size, rows: rows.size, scenery }
}

pub fn Garden.contains(self, spot: Spot) -> Bool { 0 <= spot.x < @columns and 0 <= spot.y < @rows }

// Where the staff gather when they hear the fridge.
pub fn Garden.kitchen_door(self) -> Spot { Spot { x: -1, y: @rows / 2 } }

// Where the pens are set down, and the staff are let out.
pub fn Garden.gate(self) -> Spot { Spot { x: @columns - 1, y: @rows - 1 } }

// The grass as it is when a contract begins, and again after each thaw: a little too long all over.
pub fn fresh_grass(place: Place) -> List<Square> {
  claim every square in result { square.spot.is_in_range() }

  marks(place).filter_map(((spot, mark)) => {
    plant = try plant_for(mark)
    extra = 1 + luck.roll([Int(place), spot.x, spot.y], 4) / 3
    height = if mark == 'T' { tall } else { min(place.wanted + extra, tall - 1) }
    Square { spot, plant, height, sprout: luck.roll([spot.y, spot.x], 60) }
  })
}

fn marks(place: Place) -> List<(Spot, u8)> {
  claim every (spot, _) in result { spot.is_in_range() }

  var found = List<(Spot, u8)>()
  for y, row in plan(place).lines() {
    for x, mark in row.bytes {
      found.push((Spot { x: Coordinate(x), y: Coordinate(y) }, mark))
    }
  }

  found
}

// A T is ryegrass that has already grown tall.
table plant_for(mark: u8) -> Plant? {
  ','        => :fescue
  '.' or 'T' => :ryegrass
  'c'        => :clover
  'd'        => :dandelion
  else       => none
}

table scenery_for(mark: u8) -> Scenery? {
  '*'  => :flowers
  'v'  => :vegetables
  '#'  => :paving
  'o'  => :shrub
  '@'  => :ornament
  '_'  => :straw
  else => none
}

fn plan(place: Place) -> Str {
  match place {
    :shed => """
      _________
      _________
      _________
      _________
      _________
      _________
      """
    :cottage => """
      o**,,,,*o
      ,....,,,*
      ..d....,,
      #....cc.,
      ....c..d.
      **@....,#
      """
    :semi => """
      ##...,,vvv
      #..d..,vvv
      ...d...,,,
      #.....d..,
      ..cc....d.
      ..c..d..T.
      o*....@.T#
      """
    :students => """
      ##.T..,,,oo
      #..d..d.,,o
      ....TT...,,
      #.c.T..d...
      ..cc....@..
      .d...d..cc.
      o..T.....T#
      """
    :vicarage => """
      o*,,,,**,,,o
      ,,.cc..,,cc,
      ..ccc.d..cc.
      ...c..**....
      ###..*@*.d..
      ..d...*..cc.
      ..cc....ccc.
      o*.cc..d...#
      """
    :bistro => """
      vvv,,,,,,vvv
      ##....d....v
      #..d.....c..
      #.....##.cc.
      ##..c.#@....
      #..cc....d..
      ##.....d....
      vvv..,,,.**#
      """
    :bowls => """
      ##o*******o##
      #,,,,...,,,,#
      ,,,,.....,,,,
      ,,,...,...,,,
      #,,...,...,,,
      ,,,,.....,,,,
      ,,,,,...,,,,,
      #@,,,,,,,,,,#
      """
    :manor => """
      o,,,,o**o,,,,o
      ,,...,,,,..T,,
      ..d...cc...T..
      ...c..**..d...
      ####.*@@*.....
      ...d..**..cc..
      .cc.....d..c..
      ,,..T......d,,
      o,,,,o**o,,,,#
      """
    :palace => """
      o*,,,,,,,,,,*o
      *....d..d....*
      ,..c......c..,
      ,.....**.....,
      ##.d.*@@*.d..,
      ,.....**.....,
      ,..c......c..,
      *....d..d....*
      o*,,,,,,,,,,*#
      """
  }
}

test "every square of a garden is either grass or scenery" {
  for place in Place.all {
    layout = garden(place)
    spots = fresh_grass(place).map(square => square.spot) + layout.scenery.map(it => it.0)
    expect spots.size == layout.columns * layout.rows
    expect spots.all(spot => layout.contains(spot))
  }
}

test "a fresh lawn earns nothing until it's been grazed" {
  for place in Place.all {
    expect fresh_grass(place).all(square => square.height > place.wanted)
  }
}

expect fresh_grass(:cottage).size == 43
expect fresh_grass(:students).count(square => square.is_tall()) == 6
