// The roster: who works for the company, where each is posted, and when each was last fed.
import json { Json }
import ./calendar { Day }
import ./pigs { Character, Pig }
import ./places { Place }

// Nobody ever leaves, so a guinea pig's id is its position in the list.
pub type Staff { pub readonly pigs: List<Pig> = [] }
  claim every at, pig in @pigs { pig.id == at }
  // A household's bond is the id of its first member, by which the board lists it.
  claim every at, pig in @pigs { 0 <= pig.bond <= at and @pigs[pig.bond].bond == pig.bond }
  // Bonded companions are never posted to different places.
  // allow(slow-guard): A company has a few dozen staff at most.
  claim every one in @pigs {
    every other in @pigs {
      if one.bond == other.bond { one.posting == other.posting }
    }
  }

pub Staff is Json

pub fn Staff.new() -> Staff { Staff {} }

pub fn Staff.team(self, place: Place) -> List<Pig> {
  claim every pig in @pigs { result.has(pig) == (pig.posting == place) }

  @pigs.filter(pig => pig.posting == place)
}

// A bonded pair, or a single guinea pig.
pub fn Staff.household(self, bond: Int) -> List<Pig> { @pigs.filter(pig => pig.bond == bond) }

// The newcomers are bonded to each other and to nobody else. They've had breakfast already.
pub fn Staff.hire(edit self, newcomers: [Character], posting: Place, today: Day) {
  claim @pigs.size == old @pigs.size + newcomers.size
  claim every at, pig in @pigs {
    if at < old @pigs.size {
      pig == (old @pigs)[at]
    } else {
      pig.bond == old @pigs.size and pig.fed_on == today and pig.posting == posting
    }
  }

  bond = @pigs.size
  @pigs += List.filled_by(newcomers.size, at => {
    Pig { id: bond + at, bond, character: newcomers[at], posting, fed_on: today }
  })
}

// There's no way to post one guinea pig, only a whole household.
pub fn Staff.post(edit self, bond: Int, posting: Place) {
  claim @pigs == (old @pigs).map(pig => if pig.bond == bond { Pig { ..pig, posting } } else { pig })

  @pigs = @pigs.map(pig => if pig.bond == bond { Pig { ..pig, posting } } else { pig })
}

// Sends the whole team of each of these places to the shed.
pub fn Staff.recall(edit self, places: [Place]) {
  @pigs =
    @pigs.map(pig => if places.has(pig.posting) { Pig { ..pig, posting: :shed } } else { pig })
}

pub fn Staff.mark_fed(edit self, today: Day) {
  claim @pigs.size == old @pigs.size
  claim every pig in @pigs { pig.fed_on == today }

  @pigs = @pigs.map(pig => Pig { ..pig, fed_on: today })
}
