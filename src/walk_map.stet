// The map that she sees on her walk, and the flakes that drift over it.
import random
import extra/tui { Color, Style }
import ./grid { Square }
import ./palette
import ./steps { Step }
import ./tiles {
  Tile, bare, fog, ground_tile, is_latest, is_marked, mark_tile, print_tile, shows_ground,
  shows_print, tracker, unseen,
}
import ./walk { Walk }

// Returns this square as the tracker knows it.
pub fn known_tile(morning: Walk, square: Square) -> Tile {
  // Unless she or a mark is on it, a square shows the latest print that she noted there. With no
  // note it shows just the ground, and any dent as it is now.
  spec snow = morning.snow()
  spec noted = morning.noted(square)
  claim if square != morning.at and not is_marked(morning, square) and morning.has_seen(square) {
    if noted.is_empty() {
      shows_ground(result, snow, square, morning.now)
    } else {
      any step in noted {
        is_latest(step, noted) and shows_print(result, step, :by_species, noted.size > 1)
      }
    }
  }

  // A square that she hasn't seen gives nothing away.
  claim if square != morning.at
      and not is_marked(morning, square)
      and not morning.has_seen(square) {
    result == Tile { text: "░░", style: Style { color: palette.mist, background: palette.dusk } }
  }

  if covering_tile(morning, square) is some(tile) { return tile }
  remembered_tile(morning, square, (prints, background) => {
    print_tile(try prints.last(), :by_species, prints.size > 1, background)
  })
}

// Returns her or a mark, if either is on this square.
pub fn covering_tile(morning: Walk, square: Square) -> Tile? {
  if square == morning.at { tracker } else { mark_tile(morning, square) }
}

// Returns fog if she hasn't seen the square, or else what `from_note` makes of the prints that she
// noted there. With no note, or no tile for it, that's the ground and any dent as it is now.
pub fn remembered_tile(
  morning: Walk,
  square: Square,
  from_note: fn([Step], Color) -> Tile?,
) -> Tile {
  if not morning.has_seen(square) { return fog }

  background = if morning.can_see(square) { palette.lit_snow } else { palette.shaded_snow }
  if morning.note(square) is some(note) and from_note(note.prints, background) is some(tile) {
    return tile
  }

  ground_tile(morning.ground(square), morning.surface(square), background)
}

// The share of squares that have a flake over them at any moment.
const flake_density = 0.02

// Adds any flake that's passing this square. Each beat they fall a row, and every other beat the
// wind moves them east. They pass behind anything that she might want to look at.
pub fn with_flake(take tile: Tile, square: Square, beat: Int) -> Tile {
  claim (old tile).text == "░░" or (old tile).text == "  " or result == old tile

  var rng = random.stream(square.x - beat / 2, square.y - beat)
  if not (tile.text == unseen or tile.text == bare) or not rng.chance(flake_density) { return tile }
  Tile { text: "* ", style: Style { ..tile.style, color: palette.flake } }
}
