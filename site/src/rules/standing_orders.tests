// The switch that has a lawn sheared every morning.
import json
import ./company { Company, rig_cash, rig_morning }
import ./orders { Refusal }
import ./places { Place }

pub fn switch(edit company: Company, place: Place, is_on: Bool) {
  company.carry_out(:at(place, :shear_every_morning(is_on)))
}

test "the switch starts off, is free in any season, and changes nothing else" {
  var company = Company(1)
  rig_morning(edit company, each(0, 7, 14, 21))
  rig_cash(edit company, 0)
  before = company
  expect not company.sites[1].shears_every_morning

  switch(edit company, :cottage, true)
  expect company.sites[1].shears_every_morning and company.sites[1].lawn == before.sites[1].lawn
  expect json.try_decode<Company>(json.encode(company)) == company
  switch(edit company, :cottage, false)
  expect company == before
}

test "the switch works while there's food on the tab" {
  var company = Company(1)
  rig_cash(edit company, 0)
  rig_morning(edit company, 1)
  switch(edit company, :cottage, true)
  expect company.sites[1].shears_every_morning and company.books.cash == -280
}

test "only a client's lawn has a switch" {
  var company = Company(1)
  expect switch(edit company, each(Place.shed, Place.semi), true) fails Refusal.unavailable
}
