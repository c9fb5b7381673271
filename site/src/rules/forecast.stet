// Looking ahead, to the season's review and to winter.
import ./calendar
import ./company { Company }
import ./larder
import ./site { Site }

// The inspections that are still to come this season.
pub fn evenings_left(company: Company) -> Int {
  calendar.days_a_season - calendar.day_of_season(company.day()) + Int(not company.is_evening())
}

// Whether the promised count, on each evening that's left, would no longer satisfy the review.
pub fn is_behind_at(company: Company, site: Site) -> Bool {
  company.season() != :winter
    and not site.contract.is_first_season
    and site.missing() > evenings_left(company) * site.promise()
}

pub fn winter_bill(company: Company) -> Int {
  larder.winter_bill(company.day(), company.staff.pigs.size, company.loft)
}

// Refunds come out of the cash that's being saved for winter, but once it has begun they wait.
pub fn refunds_before_winter(company: Company) -> Int {
  if company.season() == :winter { 0 } else { company.books.owed }
}

// What the cash leaves over once winter is provided for, which is negative if it falls short.
pub fn winter_spare(company: Company) -> Int {
  company.books.cash - refunds_before_winter(company) - winter_bill(company)
}
