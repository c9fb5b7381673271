// Only this module may write a company's fields, so other tests set their scenes through these.

pub fn rig_cash(edit company: Company, cash: Int) { company.books.spend(company.books.cash - cash) }

pub fn rig_owed(edit company: Company, refund: Int) { company.books.owe(refund) }

// The usual figure is enough for any client.
pub fn rig_fame(edit company: Company, reputation: Int = 9000) { company.reputation = reputation }

pub fn rig_loft(edit company: Company, helpings: Size) { company.loft = helpings }

// Skips ahead from breakfast to breakfast, with no work and no inspections.
pub fn rig_morning(edit company: Company, day: Day) {
  while company.day() < day { company.begin_next_day() }
}

pub fn rig_site(edit company: Company, site: Site) { company.sites.push(site) }

pub fn rig_hire(edit company: Company, newcomers: [Character], posting: Place) {
  company.hire(newcomers, posting)
}

pub fn rig_applicants(edit company: Company, applicants: List<Applicant?>) {
  company.applicants = applicants
}

pub fn rig_cottage(company: Company) -> edit Site { company.sites[1] }

pub fn rig_client(company: Company, place: Place) -> edit Site {
  company.sites[company.sites.find_where(site => site.place == place) else panic("not a client")]
}
