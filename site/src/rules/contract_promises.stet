// The rules of README.md about contracts. These are only for proofs. They say each rule afresh, so
// that a slip in the code isn't also here.
import ./site { Site }

pub spec fn count_at(site: Site) -> Int {
  site.lawn.squares.count(square => square.height == site.place.wanted)
}

pub spec fn rate_of(site: Site) -> Int {
  match site.contract.terms {
    :trial | :smart => site.place.rate
    :tidy => site.place.rate * 3 / 5
    :immaculate => site.place.rate * 6 / 5
  }
}
