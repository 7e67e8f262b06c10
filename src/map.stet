// Draws the wood from above. Each square is two columns wide, which makes it look square.
import extra/tui { Color, Frame, Style }
import ./grid { Square }
import ./palette
import ./snow { Clarity }
import ./steps { Species, Step }
import ./walk { Walk }
import ./wood { Ground }

pub data Tile { text: Text, style: Style }

// Draws as much of the wood as fits, with `focus` as near the middle as the edges allow.
pub fn draw(edit frame: Frame, focus: Square, tile_of: fn(Square) -> Tile) {
  (across, down) = (frame.columns / 2, frame.rows)
  (left, top) = (first_shown(focus.x, across, grid.width), first_shown(focus.y, down, grid.height))
  for row in 0..down {
    for column in 0..across {
      square = grid.square_at(left + column, top + row) else continue
      tile = tile_of(square)
      frame.put(2 * column, row, tile.text, tile.style)
    }
  }
}

// It's negative if there's room to spare, which centers the wood.
fn first_shown(focus: Int, room: Int, size: Int) -> Int {
  if room >= size { (size - room) / 2 } else { (focus - room / 2).clamp(0, size - room) }
}

expect first_shown(0, 20, 30) == 0
  and first_shown(15, 20, 30) == 5
  and first_shown(29, 20, 30) == 10

expect first_shown(29, 40, 30) == -5

// Returns this square as the tracker knows it.
pub fn known_tile(morning: Walk, square: Square) -> Tile {
  if square == morning.at {
    return Tile {
      text: "@ ",
      style: Style { color: palette.ink, background: palette.tracker, bold: true },
    }
  }

  if not morning.has_seen(square) {
    return Tile { text: "░░", style: Style { color: palette.mist, background: palette.dusk } }
  }

  background = if morning.can_see(square) { palette.lit_snow } else { palette.shaded_snow }
  notes = morning.noted(square)
  if notes.last() is some(top) { return print_tile(top, notes.size > 1, background) }
  ground_tile(morning.mystery.night.snow.wood.ground(square), morning.surface(square), background)
}

// A print is its species' letter and its heading. A capital says that others lie under it.
fn print_tile(top: Step, covers_others: Bool, background: Color) -> Tile {
  species = top.animal.species
  text = "{if covers_others { letter(species).upper_ascii() } else { letter(species) }}{top.heading.arrow}"
  Tile { text, style: Style { color: palette.of_species(species), background, bold: true } }
}

table letter(species: Species) -> Str {
  :fox  => "f"
  :hare => "h"
  :deer => "d"
}

fn ground_tile(ground: Ground, surface: Clarity, background: Color) -> Tile {
  (text, color) = match ground {
    :snow => dent(surface)
    :ice => ("~ ", palette.ripple)
    :brambles => ("##", palette.brambles)
    :pine => ("▟▙", palette.pine)
    :birch => ("▐▌", palette.birch)
  }

  Tile {
    text,
    style: Style { color, background: if ground is :ice { palette.ice } else { background } },
  }
}

// From standing height, one animal's print looks like another's.
table dent(surface: Clarity) -> (Str, Color) {
  :crisp or :softened => ("• ", palette.deep_dent)
  :blurred            => ("• ", palette.shallow_dent)
  :dent               => ("· ", palette.shallow_dent)
  :filled             => ("  ", palette.shallow_dent)
}
