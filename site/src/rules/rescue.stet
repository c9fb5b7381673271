// The rescue center, where the company finds its staff.
import json { Json }
import ./luck
import ./pigs { Character, Pig, Temper, coat_count, tempers_agree }

// A bonded pair or a single guinea pig, waiting for a job.
pub data Applicant { characters: List<Character> } where 1 <= characters.size <= 2
pub Applicant is Json

pub fn Applicant.fee(self) -> Int {
  if @characters.size == 2 { 2400 } else { 1000 }
}

pub fn Applicant.names(self) -> Text { @characters.map(it => it.name).join(" & ") }

// Those on a team who would quarrel with either of the newcomers.
pub fn Applicant.rivals_in(self, team: [Pig]) -> List<Pig> {
  team.filter(pig => @characters.any(it => not tempers_agree(it.temper, pig.character.temper)))
}

const pairs = """
  Salt+Pepper Fish+Chips Bubble+Squeak Rhubarb+Custard Bangers+Mash Nook+Cranny Hither+Yon
  Pomp+Circus Tea+Crumpet Mac+Cheese Sage+Onion Bits+Bobs Odds+Ends Spick+Span Rough+Tumble
  Flotsam+Jetsam Hustle+Bustle Peaches+Cream Maple+Pecan Mochi+Matcha Bramble+Briar Nuts+Bolts
  Chalk+Cheddar Ebb+Flo Gin+Tonic Mowgli+Baloo Lawna+Doone Sooty+Sweep Dribs+Drabs Prim+Proper
  """

const singles = """
  Gerald Turnip Beans Nugget Waffles Mowzart Dumpling Parsnip Biscuit Truffle Doris Noodle
  Sprout Clive Pickle Toffee Gnocchi Maud Radish Wheeker Conker Bernard Marmalade Tuft
  """

const empty_hutches: List<Applicant?> = [none, none, none, none]

// Someone new in every hutch.
pub fn fresh_applicants(staff: [Pig], keys: List<Int>) -> List<Applicant?> {
  restocked(empty_hutches, staff, keys)
}

// Fills each empty hutch, with names that none of the staff or the other applicants have.
pub fn restocked(
  take hutches: List<Applicant?>,
  staff: [Pig],
  keys: List<Int>,
) -> List<Applicant?> {
  for hutch in 0..hutches.size {
    if hutches[hutch] is not none { continue }
    waiting = hutches.filter_map(it => it).flat_map(it => it.characters)
    taken = (staff.map(pig => pig.character) + waiting).map(it => it.name)
    hutches[hutch] = applicant(copy keys + [hutch], taken)
  }

  hutches
}

// Finds someone whose name isn't `taken`. Three in four applicants are pairs, while those last.
fn applicant(keys: List<Int>, taken: [Text]) -> Applicant? {
  (free_pairs, free_singles) = (free_names(pairs, taken), free_names(singles, taken))
  is_pair = free_singles.is_empty() or luck.roll(keys + [0], 4) > 0
  pool = if is_pair and not free_pairs.is_empty() { free_pairs } else { free_singles }
  if pool.is_empty() { return none }

  names = pool[luck.roll(keys + [1], pool.size)]
  Applicant {
    characters: List.filled_by(names.size, at => character(names[at], copy keys + [2, at])),
  }
}

fn free_names(list: Str, taken: [Text]) -> List<List<Text>> {
  households = list.words().list().map(word => word.split('+').list().map(name => "{name}"))
  households.filter(names => not names.any(name => taken.has(name)))
}

fn character(name: Str, keys: List<Int>) -> Character {
  temper = Temper.all[luck.roll(keys + [0], Temper.all.size)]
  Character { name, temper, coat: luck.roll(keys + [1], coat_count) }
}

test "the rescue never runs out of different names before it has given out 84" (seed: u8) {
  var taken = List<Text>()
  while applicant([Int(seed), taken.size], taken) is some(found) {
    taken += found.characters.map(it => it.name)
  }

  expect taken.size == 84 and Set.of(taken).size == 84
}
