// The kitchen at the end of the garden, seen with its roof off.
import browser
import ../rules/gardens { Garden }
import ../rules/places { Place }
import ./camera { Camera, Point, cell, center_of }
import ./palace
import ./shapes { Shape, blob, dot, line, oval, shadow, slab, stamp }

// The outside of the wall between the kitchen and the patio.
const wall = -100.0

table decor(place: Place) -> (Literal, Literal) {
  :shed                 => ("#b98a5a", "#ad7e50")
  :cottage or :vicarage => ("#f7e9d0", "#e3a58a")
  :semi or :bowls       => ("#f1efe4", "#9fc5cf")
  :students             => ("#e9e0c4", "#c3bb82")
  :bistro or :manor     => ("#f4f1ea", "#77747d")
  :palace               => ("#fbf3df", "#c7a4d8")
}

table furniture(place: Place) -> List<Shape> {
  :shed   => sacks
  :palace => palace.banquet
  else    => table_for_tea
}

table masonry(place: Place) -> Literal {
  :shed   => "#6f4a2c"
  :palace => "#d9a930"
  else    => "#b5604a"
}

fn fridge_position(garden: Garden) -> Point {
  Point { x: wall - 84.0, y: center_of(garden.kitchen_door()).y - 28.0 }
}

pub fn is_on_fridge(garden: Garden, point: Point) -> Bool {
  fridge = fridge_position(garden)
  (point.x - fridge.x).abs() < 52.0 and fridge.y - 170.0 < point.y < fridge.y
}

pub fn paint_room(pen: CanvasRenderingContext2D, camera: Camera, place: Place, garden: Garden) {
  paint_floor(pen, camera, place)
  door = center_of(garden.kitchen_door())
  stamp(pen, counter, wall - 22.0, camera.top + 150.0)
  stamp(pen, furniture(place), wall - 122.0, door.y + 215.0)

  pen.fill_style = masonry(place)
  pen.fill_rect(wall - 22.0, camera.top, 22, door.y - 55.0 - camera.top)
  pen.fill_rect(wall - 22.0, door.y + 55.0, 22, camera.height)
  stamp(pen, doormat, wall - 22.0, door.y)
}

pub fn paint_fridge(pen: CanvasRenderingContext2D, garden: Garden, is_open: Bool) {
  fridge = fridge_position(garden)
  stamp(pen, if is_open { open_fridge } else { shut_fridge }, fridge.x, fridge.y)
  if is_open { paint_glow(pen, garden) }
}

fn paint_floor(pen: CanvasRenderingContext2D, camera: Camera, place: Place) {
  (pale, dark) = decor(place)
  pen.fill_style = pale
  pen.fill_rect(camera.left, camera.top, wall - camera.left, camera.height)
  pen.fill_style = dark
  for row in 0..(camera.height / 50.0).ceil().to_int_clamped(0, 99) {
    for column in row % 2..7 by 2 {
      pen.fill_rect(wall - F64(column + 1) * 50.0, camera.top + F64(row) * 50.0, 50, 50)
    }
  }
}

// The light of the open fridge, falling across the patio and the lawn.
fn paint_glow(pen: CanvasRenderingContext2D, garden: Garden) {
  door = center_of(garden.kitchen_door())
  glow = pen.create_linear_gradient(wall - 60.0, 0, 3.0 * cell, 0)
  glow.add_color_stop(0, "#fff6b0cc")
  glow.add_color_stop(1, "#fff6b000")
  pen.fill_style = glow
  pen.begin_path()
  pen.move_to(wall - 60.0, door.y - 40.0)
  pen.line_to(3.0 * cell, door.y - 230.0)
  pen.line_to(3.0 * cell, door.y + 230.0)
  pen.line_to(wall - 60.0, door.y + 40.0)
  pen.fill()
}

const counter: List<Shape> = [
  slab(-320, -160, 320, 166, 0, "#00000018"),
  slab(-320, -160, 320, 70, 0, "#f3dcae"),
  slab(-320, -60, 320, 60, 0, "#7fa8a0"),
  slab(-320, -96, 320, 40, 0, "#c9965e"),
  line("M-62 -54V-2M-126 -54V-2M-190 -54V-2", "#618a82", 2),
  line("M-74 -38h0M-50 -38h0M-178 -38h0", "#fff3d6", 7),
  slab(-172, -90, 70, 26, 8, "#dfe7ea"),
  slab(-166, -86, 58, 18, 6, "#a9bcc4"),
  line("M-137 -90V-110Q-137 -118 -126 -112", "#8c9aa1", 5),
  line("M-66 -100Q-52 -126 -38 -100M-70 -86L-82 -98", "#a8382e", 5),
  blob("M-74 -72C-76 -112 -28 -112 -30 -72Z", "#dc4f41"),
]

const table_for_tea: List<Shape> = [
  oval(0, 14, 66, 22, "#00000020"),
  line("M-38 -30V14M38 -30V14M0 -20V26", "#7d5330", 8),
  oval(0, -38, 68, 40, "#a8743f"),
  oval(0, -44, 68, 38, "#d9a566"),
  oval(-16, -44, 30, 17, "#fffaf0"),
  line("M-30 -48h0M-14 -40h0M-4 -50h0", "#3f8a42", 16),
  line("M-30 -48h0M-14 -40h0M-4 -50h0", "#d7efb2", 11),
  slab(28, -66, 20, 22, 5, "#4f86c6"),
]

const sacks: List<Shape> = [
  shadow(62),
  blob("M-58 0C-70 -40 -50 -62 -44 -70L-50 -84H-10L-16 -70C-6 -58 8 -36 -2 0Z", "#dcc596"),
  line("M-45 -70H-15", "#8a6238", 4),
  blob("M4 8L-2 -44H58L52 8Z", "#8fa3ad"),
  oval(28, -44, 30, 9, "#5f737d"),
  line("M14 -46L8 -70M28 -46L30 -76M42 -46L52 -66", "#3f8a42", 12),
]

const doormat: List<Shape> = [
  slab(-44, -46, 58, 92, 8, "#b8894d"), slab(-38, -40, 46, 80, 5, "#d3a868"),
]

const shut_fridge: List<Shape> = [
  shadow(56),
  slab(-48, -166, 96, 168, 20, "#5fb5a4"),
  slab(-44, -162, 88, 158, 17, "#9fe3d2"),
  line("M-43 -108H43", "#5fb5a4", 4),
  line("M32 -142V-122M32 -94V-58", "#f7fbfa", 7),
  line("M-33 -128V-140Q-33 -150 -22 -151", "#ffffff99", 5),
  slab(-28, -88, 32, 38, 2, "#fffaf0"),
  line("M-21 -72h18M-21 -63h12", "#b9b2a4", 2),
  dot(-12, -86, 5, "#ef5d5d"),
]

const open_fridge: List<Shape> = [
  shadow(56),
  slab(-48, -166, 96, 168, 20, "#5fb5a4"),
  slab(-39, -156, 78, 146, 12, "#fffbd6"),
  line("M-38 -110H38M-38 -64H38", "#cfdcd4", 4),
  slab(-28, -144, 18, 32, 4, "#ffffff"),
  blob("M2 -112L32 -132V-112Z", "#f8c73d"),
  line("M-24 -76Q0 -72 24 -82", "#2f7d3a", 16),
  line("M-18 -78Q0 -75 18 -83", "#69b565", 3),
  dot(-14, -32, 17, "#8fd06a"),
  dot(19, -27, 12, "#e5483c"),
  blob("M-46 -160L-88 -144V22L-46 -2Z", "#7fd0be"),
]
