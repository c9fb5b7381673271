// Steps that tests take with a company. The companies that they start from are in scenes.tests.
import ./calendar { Day }
import ./company { Company, rig_cottage }
import ./grass { Spot }
import ./lawn { Shelter }
import ./pigs { Character, Temper }
import ./places { Place }
import ./site { Site }

pub fn run_until_evening(edit company: Company) {
  while not company.is_evening() and not company.has_folded() { company.advance() }
}

pub fn run_until(edit company: Company, morning: Day) {
  while company.day() < morning and not company.has_folded() { company.advance() }
}

pub fn played_to(take company: Company, morning: Day) -> Company {
  run_until(edit company, morning)
  company
}

// Plays a day for each count, on which Rose Cottage has just that many squares right, and stops on
// the last evening.
pub fn count_evenings(edit company: Company, counts: [Int]) {
  for count in counts {
    if company.is_evening() { run_until(edit company, company.day() + 1) }
    for at, edit square in rig_cottage(edit company).lawn.squares {
      square.height = if at < count { 3 } else { 8 }
    }

    run_until_evening(edit company)
  }
}

// Keeps Rose Cottage perfect until the morning of `day`.
pub fn please_until(edit company: Company, day: Int) {
  while company.day() < day {
    if company.season() != :winter { count_evenings(edit company, [43]) }
    run_until(edit company, company.day() + 1)
  }
}

pub fn set_standing_order(edit company: Company, place: Place, is_on: Bool) {
  company.carry_out(:at(place, :shear_every_morning(is_on)))
}

// These squares are tall, and no other will be after a night's growth.
pub fn make_tall(edit site: Site, spots: [Spot]) {
  for edit square in site.lawn.squares {
    square.height = if spots.has(square.spot) { 8 } else { 4 }
  }
}

pub fn row(y: Int, from: Int, to: Int) -> List<Spot> {
  List.filled_by(to - from + 1, at => Spot { x: from + at, y })
}

// They go along the second row of Rose Cottage, and cost nothing.
pub fn add_boxes(edit company: Company, count: Int) {
  for spot in row(1, 1, count) {
    rig_cottage(edit company).lawn.shelters.push(Shelter { design: :box, spot })
  }
}

pub fn character(name: Str, temper: Temper) -> Character { Character { name, temper, coat: 2 } }
