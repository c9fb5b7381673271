import ./helpers { character }
import ./pigs { Mood, Temper }

// Hires one household for each list, and returns everyone's mood when they're put together.
fn moods(households: List<List<Temper>>) -> List<Mood> {
  var staff = Staff()
  for tempers in households {
    staff.hire(tempers.map(it => character("", it)), :cottage, 0)
  }

  staff.pigs.map(pig => pig.mood_in(staff.pigs))
}

test "a guinea pig with no friend on the team is lonely" {
  expect moods([[:mellow]]) == [:lonely]
  expect moods([[:bossy], [:bossy]]) == [:lonely, :lonely]
  expect moods([[:chatty], [:shy]]) == [:lonely, :lonely]
}

test "bonded companions are friends whatever their tempers" {
  expect moods([[:bossy, :shy]]) == [:happy, :happy]
}

test "a rival on the team upsets just the two who quarrel" {
  expect moods([[:bossy, :mellow], [:shy]]) == [:quarreling, :happy, :quarreling]
  expect moods([[:bossy, :chatty], [:chatty]]) == [:happy, :happy, :happy]
  expect moods([[:shy], [:shy]]) == [:happy, :happy]
}

test "posting a household moves both companions and nobody else" {
  var staff = Staff()
  staff.hire([character("", :shy)], :shed, 0)
  staff.hire([character("", :bossy), character("", :chatty)], :shed, 0)
  staff.post(1, :semi)
  expect staff.team(:semi).map(pig => pig.id) == [1, 2]
  expect staff.team(:shed).map(pig => pig.id) == [0]
}

test "a saved roster that parts two companions is refused" {
  var staff = Staff()
  staff.hire([character("", :bossy), character("", :chatty)], :semi, 0)
  saved = json.encode(staff)
  expect json.try_decode<Staff>(saved) == staff

  (before, after) = saved.cut_text(`"semi"`)
  expect json.try_decode<Staff>("{before}\"shed\"{after else ""}") is none
}
