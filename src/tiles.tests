import colors { ColorSupport }
import ./mystery { Mystery }
import ./notebook { Notebook }
import ./notebook_map { notebook_tile }
import ./replay
import ./steps { Animal }
import ./walk_map { known_tile }

// Returns the escape codes for a color on a terminal that has only these colors.
fn shown_as(color: Color, support: ColorSupport) -> Text {
  tui.format_runs([tui.Run { text: "x", style: Style { color } }], support)
}

test "no print, dent, tree or mark vanishes into its background on a terminal with fewer colors" {
  support = each(ColorSupport.ansi16, ColorSupport.ansi256, ColorSupport.true_color)
  var morning = Walk(Mystery.generate(1))
  morning.mark(:startled, morning.at)
  expect morning.go(:east)
  var tiles: List<Tile> = [known_tile(morning, wood.gate), known_tile(morning, morning.at)]
  tiles.push(notebook_tile(morning, Notebook { cursor: morning.at }, morning.at))
  tiles.push(badge(answer_text(:startled), palette.answer))
  steps = Animal.all.filter_map(animal => replay.latest_step(morning.snow(), animal))
  for background in [palette.lit_snow, palette.shaded_snow] {
    for ground in Ground.all {
      for surface in Clarity.all { tiles.push(ground_tile(ground, surface, background)) }
    }

    for step in steps {
      tiles.extend([
        print_tile(step, :by_species, false, background),
        trail_tile(step),
        animal_tile(step),
      ])
      tiles.push(print_tile(step, :by_stride, false, background))
    }
  }

  for tile in tiles.filter(tile => tile.text != bare) {
    expect shown_as(tile.style.color, support) != shown_as(tile.style.background, support)
  }
}
