// The field guide, which opens the game and comes back with `?`.
import extra/term_ui as ui
import extra/tui { Run, Style }
import ./palette { bold, dim }
import ./steps { Gait, Species, stride_cm }

const story = "Last night a fox, three hares and a deer were out in this wood. Find where the fox was startled and where it sleeps, before fresh snow fills their prints."

const lore = [
  "Standing, you see only dents. Kneel to read and note the prints around you.",
  "A run leaves a print on every third square. Ice and brambles take none.",
  "A hunting fox creeps, then runs. A startled fox runs straight from a walk.",
  "The later print lies on top. A fox may leave a thicket on its own prints.",
  "It may come back to a thicket, and sleeps in the one that it entered last.",
  "Mark any square beside it. Prints age from crisp to softened to blurred.",
  "Crawling is slow, and the oldest prints fill first.",
]

const keys = [
  ("arrows", "move. So do h j k l, and y u b n go diagonally"),
  ("space", "kneel, or stand up"),
  ("s  z", "mark this square: the fox was startled here, or sleeps here"),
  ("o", "open or close your notebook, to study what you have noted"),
  ("enter", "hand in both marks, and watch the true night"),
]

pub fn show() {
  ui.scroll("guide", () => ui.column(width: :at_most(80), gap: 1, padding: (1, 0), () => {
    ui.column(() => {
      ui.label("Reading the Snow", style: bold)
      ui.text(story)
    })

    ui.column(stride_table)
    ui.column(() => {
      for line in lore { ui.text("• {line}") }
    })

    ui.column(() => {
      for (key, action) in keys {
        ui.styled_text([Run { text: key.pad_end(8), style: bold }, Run { text: action }])
      }
    })
  }))
}

fn stride_table() {
  ui.label("stride  {Gait.all.map(gait => gait.name.pad_start(9)).join("")}", style: dim)
  for species in Species.all {
    strides = Gait.all.map(gait => {
      // Only the fox ever creeps.
      text = if gait is :creep and species is not :fox {
        ""
      } else {
        "{stride_cm(species, gait, 100)} cm"
      }

      text.pad_start(9)
    })

    name = Run {
      text: species.name.pad_end(8),
      style: Style { color: palette.of_species_in_text(species), bold: true },
    }

    ui.styled_text([name, Run { text: strides.join("") }])
  }
}
