import ./company { rig_cash, rig_cottage, rig_hire }
import ./helpers { run_until }
import ./lawn { Shelter }
import ./pigs { Character }
import ./grass

test "the foreman's advice follows a new company through its first troubles" {
  var company = Company(1)
  expect advice(company).starts_with("Press Play")
  company.advance()
  expect advice(company).starts_with("22 squares at Rose Cottage are out of reach.")

  rig_cottage(edit company).lawn.shelters
    .push(Shelter { design: :hutch, spot: grass.Spot { x: 2, y: 2 } })
  expect advice(company).starts_with("Rose Cottage is a lot of lawn for 2.")

  rig_hire(edit company, [Character { name: "Fern", temper: :shy, coat: 0 }], :cottage)
  expect advice(company).starts_with("Fern has no friend at Rose Cottage")

  rig_hire(edit company, [Character { name: "Maud", temper: :mellow, coat: 0 }], :cottage)
  expect advice(company).starts_with("There's a quarrel at Rose Cottage")

  company.carry_out(:post(2, :shed))
  expect advice(company).starts_with("There are staff in the shed")
}

test "the foreman warns of winter in summer and in autumn" {
  var company = Company(1)
  run_until(edit company, 7)
  expect advice(company).starts_with("Hay is never cheaper")
  run_until(edit company, 14)
  rig_cash(edit company, 4000)
  expect advice(company).starts_with("We're $102.80 short of the winter bill.")
}
