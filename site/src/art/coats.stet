// The drawing of a guinea pig, which faces right.
import ../rules/pigs { Coat }
import ./shapes { Shape, blob, dot, line, oval }

const white = "#fffaf0"
const cream = "#f6dfb4"
const ginger = "#e58c3c"
const brown = "#8d5a38"
const black = "#453a3c"
const gray = "#a5a2ad"
const pink = "#f0a39d"
const ink = "#2b1d17"

data Markings { body: Literal, rump: Literal, cheek: Literal, has_tuft: Bool = false }

table markings(coat: Coat) -> Markings {
  0    => Markings { body: white, rump: ginger, cheek: ginger }
  1    => Markings { body: white, rump: black, cheek: brown, has_tuft: true }
  2    => Markings { body: ginger, rump: ginger, cheek: ginger, has_tuft: true }
  3    => Markings { body: white, rump: gray, cheek: gray }
  4    => Markings { body: cream, rump: brown, cheek: brown }
  5    => Markings { body: white, rump: black, cheek: ginger }
  6    => Markings { body: cream, rump: cream, cheek: cream, has_tuft: true }
  7    => Markings { body: ginger, rump: black, cheek: white }
  8    => Markings { body: brown, rump: brown, cheek: ginger }
  9    => Markings { body: white, rump: white, cheek: cream, has_tuft: true }
  10   => Markings { body: gray, rump: black, cheek: white, has_tuft: true }
  else => Markings { body: cream, rump: ginger, cheek: white }
}

pub type Face = awake | asleep | squealing

pub const outline = "M-46 -22C-48 -46 -28 -58 -6 -57C14 -57 26 -52 36 -42C44 -35 53 -27 52 -20"
  + "C51 -11 38 -6 26 -5C6 -2 -22 -1 -34 -5C-42 -8 -45 -14 -46 -22Z"

const rump = "M-46 -22C-48 -46 -28 -58 -6 -57C-18 -44 -8 -24 -18 -2.6C-24 -2.8 -30 -3.7 -34 -5"
  + "C-42 -8 -45 -14 -46 -22Z"

const cheek = "M12 -55C22 -53 29 -49 36 -42C42 -33 38 -16 26 -12C10 -10 2 -38 12 -55Z"
const tuft = "M8 -54L7 -67L16 -59L21 -70L25 -57L35 -61L30 -46Z"

// `stride` is how far apart the feet are swung.
pub fn guinea_pig(coat: Coat, face: Face = :awake, stride: Int = 0) -> List<Shape> {
  fur = markings(coat)
  feet: List<Shape> = [oval(-24 - stride, -2, 8, 4, pink), oval(24 + stride, -3, 7, 4, pink)]
  crest: List<Shape> = if fur.has_tuft {
    [line(tuft, "#4a3020", 4), blob(tuft, fur.cheek)]
  } else {
    []
  }

  body: List<Shape> = [
    line(outline, "#4a3020", 4),
    blob(outline, fur.body),
    blob(rump, fur.rump),
    blob(cheek, fur.cheek),
  ]
  feet + crest + body + features(face)
}

fn features(face: Face) -> List<Shape> {
  eye: List<Shape> = match face {
    :asleep => [line("M25 -33Q30 -28 35 -33", ink, 3)]
    :awake | :squealing => [dot(30, -34, 5, ink), dot(32, -36, 2, white)]
  }

  mouth = if face == :squealing {
    oval(44, -14, 5, 6, "#8a2f35")
  } else {
    line("M49 -17Q46 -12 41 -14", ink, 2)
  }

  eye + [
    blob("M16 -49C10 -60 -4 -54 -1 -43C2 -35 13 -38 16 -49Z", "#7a4c40"),
    blob("M12 -48C8 -54 1 -51 2 -45C4 -40 10 -42 12 -48Z", pink),
    oval(25, -22, 5, 3, "#f58f8866"),
    oval(50, -23, 4, 3, "#e57f80"),
    mouth,
  ]
}
