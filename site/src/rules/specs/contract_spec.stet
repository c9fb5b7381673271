// The rules of README.md about contracts. These are only for proofs. They say each rule afresh, so
// that a slip in the code isn't also here.
import ../company { Company }
import ../contracts { Contract }
import ../places { Place }
import ../site { Site }

pub spec fn count_at(site: Site) -> Int {
  site.lawn.squares.count(square => square.height == site.place.wanted)
}

pub spec fn rate_of(site: Site) -> Int {
  match site.contract.terms {
    :trial | :smart => site.place.rate
    :tidy => site.place.rate * 3 / 5
    :immaculate => site.place.rate * 6 / 5
  }
}

// Seven evenings, each of the lawn's share rounded up.
pub spec fn promised_at(site: Site) -> Int {
  squares = site.lawn.squares.size
  match site.contract.terms {
    :trial | :tidy => 7 * ((3 * squares + 9) / 10)
    :smart => 7 * ((6 * squares + 9) / 10)
    :immaculate => 7 * ((8 * squares + 9) / 10)
  }
}

spec fn is_reviewed(day: Int, contract: Contract) -> Bool {
  (day % 28 == 6 or day % 28 == 13 or day % 28 == 20) and not contract.is_first_season
}

// An inspection adds its count to the season's. Only a review changes how the client feels.
pub spec fn is_inspected(day: Int, before: Contract, site: Site) -> Bool {
  opaque

  after = site.contract
  is_standing_right = if not is_reviewed(day, before) {
    after.standing == before.standing
  } else if after.count >= promised_at(site) {
    after.standing == :content
  } else if before.standing == :content {
    after.standing == :complaining
  } else {
    after.standing == :leaving
  }

  is_standing_right
    and after.count == before.count + count_at(site)
    and after.terms == before.terms
    and after.is_first_season == before.is_first_season
}

// The contract's rate for each square that a reviewed season is short of its promise.
pub spec fn refund_due(day: Int, site: Site) -> Int {
  opaque

  if not is_reviewed(day, site.contract) { return 0 }
  max(promised_at(site) - site.contract.count, 0) * rate_of(site)
}

// Within a day, contracts change and refunds fall due only at the inspection, and none is paid.
pub spec fn holds_reviews(before: Company, after: Company, is_inspection: Bool) -> Bool {
  day = after.day()
  refunds = if is_inspection { after.sites.sum(site => refund_due(day, site)) } else { 0 }
  after.books.owed == before.books.owed + refunds
    and after.books.today.refunds == before.books.today.refunds
    and after.absences == before.absences
    and after.sites.size == before.sites.size
    and every at, site in after.sites {
      was = before.sites[at]
      site.place == was.place
        and (if is_inspection {
          is_inspected(day, was.contract, site)
        } else {
          site.contract == was.contract
        })
    }
}

// Each season is counted afresh. A trial ends as winter begins, and a complaint outlasts any night.
pub spec fn carries_over(day: Int, before: Contract, after: Contract) -> Bool {
  opaque

  if day % 7 != 0 { return after == before }
  after.count == 0
    and not after.is_first_season
    and after.standing == before.standing
    and after.terms
      == (if day % 28 == 21 and before.terms == :trial { :tidy } else { before.terms })
}

pub spec fn is_lost(site: Site) -> Bool {
  site.place != :shed and site.contract.standing == :leaving
}

pub spec fn loses(company: Company, place: Place) -> Bool {
  any site in company.sites { site.place == place and is_lost(site) }
}

pub spec fn recalls_lost_teams(before: Company, after: Company) -> Bool {
  after.staff.pigs.size == before.staff.pigs.size and every id, was in before.staff.pigs {
    after.staff.pigs[id].posting == (if loses(before, was.posting) { :shed } else { was.posting })
  }
}

pub spec fn resale_of(site: Site) -> Int {
  site.lawn.shelters.sum(shelter => shelter.design.price / 2)
}

// What the shelters of tonight's lost clients sell for.
pub spec fn resale_tonight(company: Company) -> Int {
  company.sites.filter(site => is_lost(site)).sum(site => resale_of(site))
}

// Whatever the clock or an order does, terms change only in winter, and a contract ends only in
// winter or after a second complaint.
pub spec fn honors_its_contracts(before: Company, after: Company) -> Bool {
  every was in before.sites {
    (every site in after.sites {
      site.place != was.place or site.contract.terms == was.contract.terms or after.day() % 28 >= 21
    })
      and (is_lost(was)
        or before.day() % 28 >= 21
        or any site in after.sites { site.place == was.place })
  }
}
