import ../rules/company { rig_hire }
import ../rules/gardens
import ../rules/helpers { character }
import ./camera { Camera }

test "a crowd of any size at the fridge is all in view, with nobody over another's face" {
  var company = Company(1)
  company.carry_out(:post(0, :shed))
  for _ in 0..each(0..=58) { rig_hire(edit company, [character("", :mellow)], :shed) }

  company.carry_out(:at(:shed, :open_fridge))
  for _ in 0..5 { company.advance() }
  crowd = follow([], company, company.sites[0], 1.0)
  frame = Camera(gardens.garden(:shed))
  for figure in crowd {
    expect figure.activity == :begging and figure.faces_left
    expect 50.0 < figure.at.y < frame.top + frame.height and figure.at.x < 850.0
    face = Point { x: figure.at.x - 14.0, y: figure.at.y - 36.0 }
    expect crowd.filter(other => other.is_at(face)).map(other => other.pig.id) == [figure.pig.id]
    expect figure.has_headroom == crowd.all(other => other.at.y >= figure.at.y)
  }
}
