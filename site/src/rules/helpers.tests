import ./calendar { Day }
import ./company { Company }

pub fn run_until_evening(edit company: Company) {
  while not company.is_evening() and not company.has_folded() { company.advance() }
}

pub fn run_until(edit company: Company, morning: Day) {
  while company.day() < morning and not company.has_folded() { company.advance() }
}
