// What the Palace has in place of a picket fence, crazy paving, shrubs, gnomes and a tea table.
import browser
import ../rules/gardens { Garden }
import ./camera { cell }
import ./coats
import ./shapes { Shape, blob, dot, line, oval, shadow, slab, stamp }

const gold = "#f0c040"
const old_gold = "#b8862b"
const crimson = "#a81f35"
const stone = "#efe9dc"
const shaded_stone = "#cfc6b4"

// Gilded railings run along the top, between pillars that are hung with banners.
pub fn paint_railings(pen: CanvasRenderingContext2D, garden: Garden) {
  for column in -1..garden.columns { stamp(pen, railing, F64(column) * cell, 0.0) }
  for column in 1..garden.columns by 2 {
    stamp(pen, pillar, F64(column) * cell, 0.0)
    stamp(pen, crown, F64(column) * cell, -88.0, scale: 0.9)
  }
}

// A golden guinea pig on a plinth, which turns its back on the middle of the garden.
pub fn paint_statue(pen: CanvasRenderingContext2D, x: F64, y: F64, faces_left: Bool) {
  stamp(pen, plinth, x, y)
  pen.save()
  pen.translate(x, y - 56.0)
  pen.scale(if faces_left { -0.85 } else { 0.85 }, 0.85)
  shapes.paint(pen, statue)
  stamp(pen, crown, 14.0, -53.0, scale: 0.8)
  pen.restore()
}

const statue: List<Shape> = [
  line(coats.outline, "#6b4a14", 6),
  blob(coats.outline, gold),
  line("M-34 -34Q-28 -46 -14 -49", "#fff3b8", 5),
  line("M-30 -1h12M18 -1h12", old_gold, 7),
  oval(6, -38, 8, 9, old_gold),
  line("M30 -33h0M50 -22h0", "#6b4a14", 9),
]

const crown: List<Shape> = [
  oval(0, -12, 16, 12, crimson),
  blob("M-18 0L-23 -26L-10 -13L0 -30L10 -13L23 -26L18 0Z", gold),
  line("M-17 -2H17", old_gold, 4),
  line("M-23 -27h0M0 -31h0M23 -27h0", "#fffaf0", 7),
]

const railing: List<Shape> = [
  line("M10 -14V-70M30 -14V-70M50 -14V-70M70 -14V-70M90 -14V-70M0 -58H100", "#23262e", 5),
  line("M10 -68V-78M30 -68V-78M50 -68V-78M70 -68V-78M90 -68V-78M0 -28H100", gold, 6),
  line("M20 -43h0M40 -43h0M60 -43h0M80 -43h0", gold, 9),
  slab(0, -16, 101, 16, 0, stone),
  slab(0, -4, 101, 4, 0, shaded_stone),
]

const pillar: List<Shape> = [
  slab(-24, -80, 48, 80, 0, stone),
  slab(-30, -89, 60, 12, 3, shaded_stone),
  blob("M-16 -76H16V-26L0 -12L-16 -26Z", crimson),
  blob("M0 -62L9 -48L0 -34L-9 -48Z", gold),
]

const plinth: List<Shape> = [
  oval(0, -4, 54, 20, shaded_stone),
  oval(0, -7, 48, 15, "#7cc4e8"),
  slab(-34, -48, 68, 42, 3, shaded_stone),
  slab(-42, -56, 84, 11, 3, stone),
  line("M-14 -30H14", gold, 6),
]

pub const marble: List<Shape> = [
  slab(-50, -50, 101, 101, 0, stone),
  blob("M0 -46L46 0L0 46L-46 0Z", "#c3c8d6"),
  blob("M0 -12L12 0L0 12L-12 0Z", gold),
]

// It runs out of the kitchen door, and over the paving beyond.
pub const carpet: List<Shape> =
  marble + [slab(-50, -38, 101, 76, 0, gold), slab(-50, -32, 101, 64, 0, crimson)]

pub const topiary: List<Shape> = [
  shadow(36),
  blob("M-26 -30H26L16 -8H-16Z", stone),
  slab(-22, -9, 44, 9, 2, shaded_stone),
  line("M-27 -30H27", gold, 6),
  oval(0, -48, 32, 17, "#2a6336"),
  oval(0, -72, 23, 14, "#377a42"),
  oval(0, -92, 14, 11, "#4b9150"),
  dot(0, -107, 6, gold),
]

pub const banquet: List<Shape> = [
  oval(0, 150, 80, 20, "#00000020"),
  slab(-68, -70, 136, 220, 14, old_gold),
  slab(-64, -72, 128, 210, 12, "#fffaf0"),
  slab(-20, -72, 40, 220, 0, crimson),
  line("M-42 -30h0M42 -30h0M-42 36h0M42 36h0M-42 102h0M42 102h0", gold, 34),
  line("M-42 -30h0M42 -30h0M-42 36h0M42 36h0M-42 102h0M42 102h0", "#8fd06a", 16),
  line("M0 50V0M-18 2Q-18 24 0 24Q18 24 18 2M-10 52H10", gold, 6),
  line("M-18 -2V-14M0 -4V-20M18 -2V-14", "#fffaf0", 6),
  line("M-18 -22h0M0 -28h0M18 -22h0", "#ff9d2e", 9),
]
