// A guinea pig, and whom it gets along with.
import json { Json }
import ./calendar { Day }
import ./places { Place }
import ./specs/grazing_spec { are_friends }

// `jaws` is how much chewing a guinea pig gets done in a tick.
pub table Temper | label: Str | jaws: Int | summary: Str {
  bossy          | "Bossy"    | 12        | "The fastest eater. Quarrels with the bossy and the shy."
  chatty         | "Chatty"   | 10        | "Quarrels with the shy, and squeals for no reason near a kitchen."
  shy            | "Shy"      | 9         | "A steady eater. Quarrels with the bossy and the chatty."
  mellow         | "Mellow"   | 7         | "A slow eater, but friends with everyone."
}

pub Temper is Json

pub table tempers_agree(one: Temper, other: Temper) -> Bool {
  :bossy            | :bossy            => false
  :bossy or :chatty | :shy              => false
  :shy              | :bossy or :chatty => false
  _                 | _                 => true
}

pub const coat_count = 12

pub type Coat = Int where 0 <= it < coat_count

// What there is to know about a guinea pig before it joins the company.
pub data Character { name: Text, temper: Temper, coat: Coat }
pub Character is Json

// Bonded companions share a `bond`, and a single guinea pig has one to itself.
pub data Pig { key id: Int, bond: Int, character: Character, posting: Place, fed_on: Day }
pub Pig is Json

pub fn Pig.is_friend_of(self, other: Pig) -> Bool {
  claim result == are_friends(self, other)

  @id != other.id
    and (@bond == other.bond or tempers_agree(@character.temper, other.character.temper))
}

pub fn Pig.is_rival_of(self, other: Pig) -> Bool { @id != other.id and not @is_friend_of(other) }

pub proof fn friendship_is_mutual(one: Pig, other: Pig) {
  claim one.is_friend_of(other) == other.is_friend_of(one)
}

// A lonely guinea pig does no work at all, and a quarreling one does half as much.
pub type Mood = happy | quarreling | lonely

pub fn Pig.mood_in(self, team: [Pig]) -> Mood {
  if not team.any(other => @is_friend_of(other)) { return :lonely }
  if team.any(other => @is_rival_of(other)) { :quarreling } else { :happy }
}

// Each quarrel is listed once, under whichever of the two was hired first.
pub fn quarrels(team: [Pig]) -> List<(Pig, List<Pig>)> {
  listed =
    team.map(pig => (pig, team.filter(other => pig.id < other.id and pig.is_rival_of(other))))
  listed.filter(((_, rivals)) => not rivals.is_empty())
}
