// The inside of the company's shed, with as many bales as there's hay in the loft.
import browser
import ../rules/calendar { Season }
import ../rules/larder { helpings_a_bale }
import ./camera { Camera, cell }
import ./lettering
import ./props
import ./shapes { Shape, blob, dot, line, oval, slab, stamp }

const bales_a_row = 5
const rows_of_bales = 3

pub fn paint_walls(pen: CanvasRenderingContext2D, camera: Camera) {
  pen.fill_style = "#96693f"
  pen.fill_rect(camera.left, camera.top, camera.width, camera.height)
  pen.fill_style = "#7c5431"
  for plank in 0..24 {
    pen.fill_rect(F64(plank * 52 - 100), camera.top, 4, camera.height)
  }
}

pub fn paint_furniture(pen: CanvasRenderingContext2D, season: Season, loft: Int) {
  stamp(pen, window_on(season), 6.4 * cell, -14.0)
  stamp(pen, lamp, 8.3 * cell, -60.0)
  stamp(pen, signboard, 0.2 * cell, -60.0)
  lettering.outlined(pen, "WE CHEW", 0.2 * cell, -60.0, 26, "#fff3d6")
  stamp(pen, dish, 6.4 * cell, 0.7 * cell)
  stamp(pen, props.shelter(:hutch), 8.2 * cell, 0.9 * cell, scale: 1.15)
  for bale in 0..min(loft.ceil_div(helpings_a_bale), bales_a_row * rows_of_bales) {
    (row, column) = (bale / bales_a_row, bale % bales_a_row)
    stamp(pen, props.bale, F64(150 + column * 84 + row % 2 * 20), F64(70 - row * 43))
  }
}

table view_outside(season: Season) -> (Literal, Literal) {
  :spring => ("#bfe4f7", "#8ccf5c")
  :summer => ("#8fd3f7", "#5fb245")
  :autumn => ("#f3dcb4", "#cf8438")
  :winter => ("#8fa9c6", "#ffffff")
}

fn window_on(season: Season) -> List<Shape> {
  (sky, ground) = view_outside(season)
  [
    slab(-72, -88, 144, 88, 6, "#f6ead0"),
    slab(-64, -80, 128, 72, 3, sky),
    line(
      "M-44 -64h0M-20 -50h0M22 -68h0M46 -52h0",
      if season == :winter { "#ffffff" } else { sky },
      7,
    ),
    blob("M-64 -8V-28Q-30 -46 4 -28T64 -32V-8Z", ground),
    line("M0 -82V-6M-66 -44H66", "#f6ead0", 5),
  ]
}

const lamp: List<Shape> = [
  dot(0, 14, 46, "#ffe9a02e"),
  line("M0 -70V-8", "#3a2a22", 3),
  dot(0, 14, 11, "#fff1b0"),
  blob("M-28 12Q0 -30 28 12Z", "#3f7a5a"),
]

const signboard: List<Shape> = [
  slab(-82, -26, 164, 52, 8, "#f6ead0"), slab(-77, -21, 154, 42, 5, "#2f7436"),
]

const dish: List<Shape> = [
  oval(0, 0, 46, 20, "#b5533f"),
  oval(0, -8, 46, 18, "#dd7a5f"),
  line("M-22 -10h0M0 -14h0M22 -9h0M-6 -4h0", "#3f8a42", 19),
  line("M-22 -10h0M0 -14h0M22 -9h0M-6 -4h0", "#d7efb2", 13),
]
