// What she sees from her knees: the prints on one square, drawn in braille dots. Each is turned the
// way that its animal was heading, and pressed over the ones before it.
import random
import extra/tui { Frame, Style }
import ./grid { Heading }
import ./palette
import ./snow { Clarity }
import ./steps { Species, Step, Time }

// A character holds two dots across and four down. These are their bits, row by row.
const dot_bits = [[0x01, 0x08], [0x02, 0x10], [0x04, 0x20], [0x40, 0x80]]
const blank_braille = 0x2800

// Sizes are in dots. A foot flattens a rim of snow around itself, and prints in a pile are
// staggered.
const rim = 2.2
const stagger = 11.0

// An oval, placed to the right of the print's middle and ahead of it.
data Pad { right: F64, ahead: F64, half_width: F64, half_length: F64 }

fn mirrored(right: F64, ahead: F64, half_width: F64, half_length: F64) -> List<Pad> {
  [
    Pad { right, ahead, half_width, half_length },
    Pad { right: -right, ahead, half_width, half_length },
  ]
}

fn centered(ahead: F64, half_width: F64, half_length: F64) -> List<Pad> {
  [Pad { right: 0.0, ahead, half_width, half_length }]
}

// The snow between the pads is flattened too.
const sole = Pad { right: 0.0, ahead: 0.0, half_width: 7.0, half_length: 10.0 }

// Four toes, two claws and a heel.
const fox_pads = mirrored(3.8, 7.0, 2.7, 4.4)
  + mirrored(9.0, -0.5, 2.6, 3.9)
  + mirrored(3.0, 14.0, 0.8, 1.6)
  + centered(-8.0, 6.0, 4.2)

// The long hind feet land ahead of the small forefeet.
const hare_pads =
  mirrored(6.0, 7.0, 3.0, 8.0) + centered(-5.0, 2.5, 2.7) + centered(-12.5, 2.5, 2.7)

// The two halves of a hoof, which taper toward the front.
const deer_pads =
  mirrored(5.6, -4.0, 4.2, 8.5) + mirrored(4.4, 3.0, 2.9, 8.0) + mirrored(3.2, 8.5, 1.6, 5.5)

table pads(species: Species) -> [Pad] {
  :fox  => fox_pads
  :hare => hare_pads
  :deer => deer_pads
}

// The share of a print's dots that fresh flakes have covered.
table covered(clarity: Clarity) -> F64 {
  :crisp           => 0.0
  :softened        => 0.12
  :blurred         => 0.35
  :dent or :filled => 1.0
}

// `pile` goes from the bottom up.
pub fn draw(edit frame: Frame, pile: [Step], now: Time) {
  for row in 0..frame.rows {
    for column in 0..frame.columns {
      var bits = 0, top: Int? = none
      for down in 0..4 {
        for across in 0..2 {
          (x, y) = (2 * column + across - frame.columns, 4 * row + down - 2 * frame.rows)
          layer = layer_at(pile, x, y) else continue
          if is_under_flake(pile[layer], now, x, y) { continue }
          bits |= dot_bits[down][across]
          top = max(layer, top else layer)
        }
      }

      text = if bits == 0 {
        " "
      } else {
        "{Char.of(u32(blank_braille + bits)) else panic("it's braille")}"
      }

      frame.put(column, row, text, style_of(pile, top))
    }
  }
}

// A character has one color, so it takes that of its topmost print.
fn style_of(pile: [Step], layer: Int?) -> Style {
  shown = layer else return Style { background: palette.lit_snow }
  is_top = shown == pile.size - 1
  color = palette.of_species(pile[shown].animal.species)
  Style { color, background: palette.lit_snow, bold: is_top, dim: not is_top }
}

// Whether a pad of this print came down on this dot.
spec fn is_pressed(pile: [Step], layer: Int, x: Int, y: Int) -> Bool {
  step = pile.get(layer) else return false
  (right, ahead) = on_foot(step.heading, F64(x) + 0.5 - offset(layer, pile.size), F64(y) + 0.5)
  pads(step.animal.species).any(pad => pad.covers(right, ahead, 0.0))
}

// Returns which print shows at this dot, counted from the middle of the picture.
fn layer_at(pile: [Step], x: Int, y: Int) -> Int? {
  // A print shows only where it was pressed, and never where a later one was.
  claim if result is some(shown) {
    0 <= shown < pile.size
      and is_pressed(pile, shown, x, y)
      and every later in shown + 1..pile.size { not is_pressed(pile, later, x, y) }
  }

  // The top print is whole.
  claim if not pile.is_empty() and is_pressed(pile, pile.size - 1, x, y) { result == pile.size - 1 }

  for layer, step in reverse pile {
    (right, ahead) = on_foot(step.heading, F64(x) + 0.5 - offset(layer, pile.size), F64(y) + 0.5)
    foot = pads(step.animal.species)
    if foot.any(pad => pad.covers(right, ahead, 0.0)) { return layer }
    if sole.covers(right, ahead, rim) or foot.any(pad => pad.covers(right, ahead, rim)) {
      return none
    }
  }

  none
}

fn offset(layer: Int, layers: Int) -> F64 { stagger * (F64(layer) - F64(layers - 1) / 2.0) }

// Turns a distance east and south into one to the right of a foot and ahead of it.
fn on_foot(heading: Heading, east: F64, south: F64) -> (F64, F64) {
  length = F64(heading.dx.pow(2) + heading.dy.pow(2)).sqrt()
  (dx, dy) = (F64(heading.dx) / length, F64(heading.dy) / length)
  (south * dx - east * dy, east * dx + south * dy)
}

fn Pad.covers(self, right: F64, ahead: F64, margin: F64) -> Bool {
  ((right - @right) / (@half_width + margin)).powi(2)
      + ((ahead - @ahead) / (@half_length + margin)).powi(2)
    <= 1.0
}

// Each dot of a print draws the same number every time, so a flake that has landed stays.
fn is_under_flake(step: Step, now: Time, x: Int, y: Int) -> Bool {
  var rng = random.stream(step.time, 1000 * y + x)
  rng.float() < covered(snow.clarity(step, now))
}
