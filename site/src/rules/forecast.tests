import ./company { rig_cash, rig_hire, rig_loft, rig_morning }
import ./gardens
import ./helpers { character, run_until, run_until_evening }
import ./pigs { Temper }

test "winter earns nothing, and costs exactly what was forecast" {
  loft = each(0, 5, 40)
  var company = Company(2)
  run_until(edit company, 20)
  run_until_evening(edit company)
  rig_loft(edit company, loft)
  (cash, bill) = (company.books.cash, winter_bill(company))

  run_until(edit company, 24)
  expect company.present_at(:shed).size == 2 and company.present_at(:cottage).is_empty()
  run_until(edit company, 28)
  expect company.books.cash == cash - bill and company.loft == max(loft - 16, 0)
  expect company.present_at(:cottage).size == 2
  expect company.sites[1].lawn.squares == gardens.fresh_grass(:cottage)
}

test "on any evening from the last of autumn, the bill is what the rest of winter costs" (
  singles: [Temper; 5],
  loft: u8,
) {
  var company = Company(2)
  rig_cash(edit company, 100_000)
  rig_morning(edit company, 20)
  for at, temper in singles {
    rig_hire(edit company, [character("", temper)], if at < 2 { :cottage } else { :shed })
  }

  rig_loft(edit company, loft / 4)
  var expected = List<Int>()
  for morning in 21..=28 {
    run_until_evening(edit company)
    expected.push(company.books.cash - winter_bill(company))
    run_until(edit company, morning)
  }

  // Autumn was skipped, and the refund for that is paid at the thaw. It's no part of the bill.
  expect expected == List.filled(8, company.books.cash + company.books.today.refunds)
}
