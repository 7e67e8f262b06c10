// The game's colors and text styles. Nothing that she needs is told by color alone, so it can be
// played without color.
import extra/tui { Color, Style }
import ./steps { Species }

pub const bold = Style { bold: true }
pub const dim = Style { dim: true }

pub const lit_snow = Color.rgb(238, 243, 250)
pub const shaded_snow = Color.rgb(203, 208, 219)
pub const flake = Color.rgb(255, 255, 255)
pub const ice = Color.rgb(160, 203, 232)
pub const ripple = Color.rgb(110, 160, 205)
pub const dusk = Color.rgb(26, 33, 58)
pub const mist = Color.rgb(40, 49, 80)
pub const deep_dent = Color.rgb(72, 90, 130)
pub const shallow_dent = Color.rgb(134, 151, 186)
pub const pine = Color.rgb(24, 98, 66)
pub const birch = Color.rgb(120, 116, 112)
pub const brambles = Color.rgb(112, 52, 72)
pub const tracker = Color.rgb(255, 205, 70)
pub const cursor = Color.rgb(0, 132, 150)
pub const mark = Color.rgb(124, 58, 176)
pub const answer = Color.rgb(200, 24, 52)
pub const ink = Color.rgb(20, 22, 34)

// These are dark enough to show on snow.
pub table of_species(species: Species) -> Color {
  :fox  => :rgb(208, 72, 8)
  :hare => :rgb(44, 104, 196)
  :deer => :rgb(96, 108, 28)
}

// These are for text on the terminal's own background, which may be light or dark.
pub table of_species_in_text(species: Species) -> Color {
  :fox  => :rgb(226, 108, 36)
  :hare => :rgb(84, 142, 226)
  :deer => :rgb(138, 152, 52)
}
