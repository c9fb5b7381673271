// The guinea pigs as they're seen. The rules move them from square to square, and here they scurry
// smoothly after, and shuffle aside to share a square.
import browser
import ../rules/company { Company }
import ../rules/grazing { Activity }
import ../rules/pigs { Mood, Pig }
import ../rules/site { Site }
import ./camera { Point, center_of }
import ./coats { Face }
import ./lettering
import ./shapes { paint, shadow, stamp }

const size = 0.8

pub data Figure {
  pig: Pig,
  at: Point,
  faces_left: Bool,
  is_moving: Bool,
  activity: Activity,
  mood: Mood,
  is_squealer: Bool,
  has_headroom: Bool,
}

// Moves each figure `share` of the way to where its guinea pig is now. They come back in the order
// that they should be painted in.
pub fn follow(figures: [Figure], company: Company, site: Site, share: F64) -> List<Figure> {
  team = company.present_at(site.place)
  moved = team.map(pig => {
    target = standing_place(pig, team, company)
    before = figures.first_where(figure => figure.pig.id == pig.id)
    from = before?.at else target
    (across, down) = (target.x - from.x, target.y - from.y)
    activity = company.motions[pig.id].activity
    was_facing_left = before?.faces_left else (pig.id % 2 == 1)
    Figure {
      pig,
      at: Point { x: from.x + across * share, y: from.y + down * share },
      faces_left: if across.abs() > 12.0 {
        across < 0.0
      } else {
        was_facing_left or activity == :begging
      },
      is_moving: across.hypot(down) > 8.0,
      activity,
      mood: if site.place == :shed { :happy } else { pig.mood_in(team) },
      is_squealer: site.kitchen.call is :squeal(id) and id == pig.id,
      has_headroom: activity != :begging or place_in_crowd(pig, team).1 == 0,
    }
  })

  moved.sorted_by(figure => figure.at.y.to_int_clamped())
}

// A crowd at the door is about as many deep as it's wide.
fn crowd_rows(team: [Pig]) -> Int { F64(team.size).sqrt().ceil().to_int_clamped(1, 99) }

// Everyone has a column and a row of their own, whoever gets to the door first.
fn place_in_crowd(pig: Pig, team: [Pig]) -> (Int, Int) {
  rank = team.count(other => other.id < pig.id)
  (rank / crowd_rows(team), rank % crowd_rows(team))
}

// Every other row is set back a little, and no face is behind anyone's back.
fn begging_place(pig: Pig, team: [Pig], door: Point) -> Point {
  (column, row) = place_in_crowd(pig, team)
  Point {
    x: door.x + 92.0 * F64(column) + 30.0 * F64(row % 2),
    y: door.y + 26.0 + 64.0 * (F64(row) - F64(crowd_rows(team) - 1) / 2.0),
  }
}

// Those who share a square of the garden stand in a spiral round its middle.
fn standing_place(pig: Pig, team: [Pig], company: Company) -> Point {
  spot = company.motions[pig.id].at
  crowd = team.filter(other => company.motions[other.id].at == spot)
  center = center_of(spot)
  if spot.x < 0 { return begging_place(pig, team, center) }
  if crowd.size == 1 { return Point { x: center.x, y: center.y + 26.0 } }

  rank = F64(crowd.count(other => other.id < pig.id))
  (angle, radius) = (rank * 2.4 + 0.5, 36.0 * (rank + 0.7).sqrt())
  (across, down) = (angle.cos() * radius, angle.sin() * radius)
  Point { x: center.x + across, y: center.y + 30.0 + down * 0.6 }
}

pub fn Figure.is_at(self, point: Point) -> Bool {
  (point.x - @at.x).abs() < 38.0 and (point.y - @at.y + 20.0).abs() < 26.0
}

pub fn Figure.paint(self, pen: CanvasRenderingContext2D, seconds: F64) {
  beat = seconds + F64(@pig.id) * 0.73
  is_begging = @activity == :begging and not @is_moving
  hop = if @is_moving or is_begging { (beat * 11.0).sin().abs() * 9.0 } else { 0.0 }
  tilt = if is_begging {
    -0.4
  } else if @activity == :grazing and not @is_moving {
    0.13 + 0.05 * (beat * 22.0).sin()
  } else {
    0.0
  }

  stride = if @is_moving { ((beat * 26.0).sin() * 8.0).to_int_clamped(-8, 8) } else { 0 }

  stamp(pen, [shadow(38)], @at.x, @at.y)
  pen.save()
  pen.translate(@at.x, @at.y - hop)
  pen.scale(if @faces_left { -size } else { size }, size * (1.0 + 0.025 * (beat * 3.0).sin()))
  pen.rotate(tilt)
  paint(pen, coats.guinea_pig(@pig.character.coat, face: @face(beat), stride: stride))
  pen.restore()
}

fn Figure.face(self, beat: F64) -> Face {
  if @activity is :begging | :running { return :squealing }
  is_blinking = beat.floor_mod(3.7) < 0.13
  is_dozing = @activity == :resting and not @is_moving and beat.floor_mod(9.0) > 5.0
  if is_blinking or is_dozing { :asleep } else { :awake }
}

// Only a few of a crowd speak at once, and at the door only its top row, so that the rest can
// still be seen.
pub fn Figure.speak(self, pen: CanvasRenderingContext2D, seconds: F64, team_size: Int) {
  has_turn = ((seconds * 1.5).to_int_clamped() + @pig.id) % (team_size / 4 + 2) == 0
  words = if @is_squealer {
    "WHEEEEK!"
  } else if not has_turn or not @has_headroom {
    return
  } else if @activity is :begging | :running {
    "wheek!"
  } else if @activity == :hiding {
    "no friends here…"
  } else if @mood == :quarreling and @activity == :grazing and seconds.floor_mod(4.0) < 2.0 {
    "hmph!"
  } else {
    return
  }

  lettering.bubble(pen, words, @at.x, @at.y - 56.0)
}
