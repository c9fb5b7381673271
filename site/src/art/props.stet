// The things that stand about in a garden.
import ../rules/lawn { Design }
import ./shapes { Shape, blob, dot, line, oval, shadow, slab }

const doorway = "#3a2a22"

pub fn shelter(design: Design) -> List<Shape> {
  match design {
    :box => cardboard_box
    :igloo => igloo
    :hutch => hutch
  }
}

const cardboard_box: List<Shape> = [
  shadow(46),
  slab(-38, -50, 76, 52, 3, "#d2a26b"),
  blob("M-38 -50L-28 -66H28L38 -50Z", "#e6bd88"),
  blob("M-38 -50L-52 -60L-42 -72L-28 -66Z", "#c08f58"),
  blob("M-5 -66H5L6 -42H-6Z", "#f4e2bd"),
  blob("M-17 2V-18A17 17 0 0 1 17 -18V2Z", doorway),
  line("M28 -22V-38M23 -32L28 -39L33 -32", "#8a6238", 3),
]

const igloo: List<Shape> = [
  shadow(52),
  blob("M-48 -2C-52 -84 52 -84 48 -2Q0 8 -48 -2Z", "#9d7fe0"),
  line(
    "M-44 -26Q0 -16 44 -26M-31 -49Q0 -42 31 -49M0 -63V-46M-20 -46L-25 -23M20 -46L25 -23",
    "#8465cb",
    2,
  ),
  line("M-34 -38Q-28 -53 -14 -57", "#ffffff88", 5),
  blob("M-24 5V-14A24 24 0 0 1 24 -14V5Z", "#b79ff0"),
  blob("M-16 5V-13A16 16 0 0 1 16 -13V5Z", doorway),
]

const hutch: List<Shape> = [
  shadow(56),
  blob("M-42 3V-50L0 -80L42 -50V3Z", "#ecc48b"),
  line("M-41 -12H41M-41 -27H41M-41 -42H41", "#cf9f60", 2),
  line("M-50 -46L0 -82L50 -46", "#d2543c", 13),
  line("M-48 -51L0 -85", "#ea7a60", 4),
  blob("M-18 3V-20A18 18 0 0 1 18 -20V3Z", doorway),
  blob("M0 -47C-15 -56 -8 -66 0 -59C8 -66 15 -56 0 -47Z", doorway),
]

// The crate that a team travels in.
pub const pen: List<Shape> = [
  shadow(42),
  line("M-14 -46Q0 -64 14 -46", "#2d6f80", 5),
  slab(-37, -48, 74, 50, 10, "#4aa3b8"),
  slab(-28, -39, 56, 32, 5, "#25414a"),
  blob("M-28 -8Q-14 -20 0 -14Q14 -21 28 -8Z", "#e8c764"),
  line("M-17 -39V-7M-6 -39V-7M6 -39V-7M17 -39V-7", "#dcecef", 2),
]

pub const shrub: List<Shape> = [
  shadow(44),
  slab(-5, -18, 10, 18, 2, "#6b4a2f"),
  dot(-20, -36, 24, "#2f6b3a"),
  dot(20, -36, 24, "#2f6b3a"),
  dot(0, -56, 29, "#387a42"),
  dot(-9, -64, 15, "#4b9150"),
  dot(-24, -42, 9, "#3f8448"),
  dot(14, -50, 4, "#f2788f"),
  dot(-16, -32, 4, "#f2788f"),
  dot(28, -30, 4, "#f2788f"),
]

pub const gnome: List<Shape> = [
  shadow(24),
  oval(-9, -3, 10, 5, "#4a3527"),
  oval(9, -3, 10, 5, "#4a3527"),
  slab(-17, -38, 34, 34, 12, "#3f7fc4"),
  dot(0, -42, 13, "#f6c9a8"),
  blob("M-14 -43Q0 -34 14 -43Q13 -20 0 -14Q-13 -20 -14 -43Z", "#fdfaf2"),
  dot(0, -40, 4, "#ee9c8a"),
  blob("M-16 -46Q-8 -76 6 -84Q8 -66 16 -46Q0 -52 -16 -46Z", "#dc4437"),
]

pub const cabbages: List<Shape> = [
  oval(-20, -38, 21, 15, "#5f9e6e"),
  dot(-20, -42, 12, "#a5d49a"),
  line("M-26 -48Q-18 -42 -21 -32", "#6fae74", 2),
  oval(20, -4, 21, 15, "#5f9e6e"),
  dot(20, -8, 12, "#a5d49a"),
  line("M14 -14Q22 -8 19 2", "#6fae74", 2),
  line(
    "M24 -42L17 -58M24 -42V-62M24 -42L31 -58M-22 0L-29 -16M-22 0V-20M-22 0L-15 -16",
    "#78b84e",
    4,
  ),
  oval(24, -40, 7, 5, "#ef8a2e"),
  oval(-22, 2, 7, 5, "#ef8a2e"),
]

fn flower(x: Int, y: Int, petals: Literal) -> List<Shape> {
  [
    oval(x - 8, y + 12, 10, 5, "#4f9446"),
    oval(x + 8, y + 13, 10, 5, "#3f8040"),
    line(
      "M{x} {y - 7}h0M{x + 7} {y - 2}h0M{x + 4} {y + 6}h0M{x - 4} {y + 6}h0M{x - 7} {y - 2}h0",
      petals,
      11,
    ),
    dot(x, y, 4, "#ffd95a"),
  ]
}

pub const flower_beds: List<List<Shape>> = [
  flower(-22, -48, "#f4819b") + flower(22, -40, "#fff6ec") + flower(-4, -12, "#f4819b"),
  flower(4, -52, "#b896ee") + flower(-24, -18, "#ff9d5c") + flower(22, -12, "#b896ee"),
  flower(-20, -44, "#fff6ec") + flower(24, -48, "#ef5d5d") + flower(6, -12, "#ef5d5d"),
]

pub const bale: List<Shape> = [
  slab(-44, -46, 88, 46, 8, "#b9922f"),
  slab(-42, -45, 84, 41, 7, "#ecc85e"),
  line("M-34 -34h18M-8 -38h20M22 -30h12M-30 -16h14M-4 -22h16M18 -12h16", "#cfa63e", 2),
  line("M-20 -45V-2M20 -45V-2", "#a5562f", 3),
]
