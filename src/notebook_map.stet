// The map on a page of her notebook.
import extra/tui { Color, Style }
import ./grid { Square }
import ./notebook { Notebook }
import ./palette
import ./steps { Species, Step }
import ./tiles {
  Tile, badge, ground_tile, is_latest, is_marked, print_tile, shows_ground, shows_mark, shows_print,
}
import ./walk { Walk }
import ./walk_map { covering_tile, remembered_tile }

// Returns this square as the open notebook shows it.
pub fn notebook_tile(morning: Walk, book: Notebook, square: Square) -> Tile {
  // She and the marks cover the page as they do the walk's map, except under the cursor.
  spec on_page = page_tile(morning, book.page, square)
  claim if square == book.cursor {
    result.text == on_page.text and result.style.reverse
  } else if square == morning.at {
    result.text == "@ "
  } else if is_marked(morning, square) {
    shows_mark(result, morning, square)
  } else {
    result == on_page
  }

  tile = page_tile(morning, book.page, square)
  if square == book.cursor { return badge(tile.text, palette.cursor) }
  covering_tile(morning, square) else tile
}

fn page_tile(morning: Walk, page: Species, square: Square) -> Tile {
  // A noted square shows the latest print of this species in its note, or else ground with no dent.
  // The snow as it is now shows only where she has no note.
  spec snow = morning.snow()
  spec of_page = morning.noted(square).filter(step => step.animal.species == page)
  claim if not morning.has_seen(square) {
    result == Tile { text: "░░", style: Style { color: palette.mist, background: palette.dusk } }
  } else if morning.note(square) is none {
    shows_ground(result, snow, square, morning.now)
  } else if of_page.is_empty() {
    result == ground_tile(snow.wood.ground(square), :filled, result.style.background)
  } else {
    any step in of_page {
      is_latest(step, of_page) and shows_print(result, step, :by_stride, of_page.size > 1)
    }
  }

  remembered_tile(morning, square, (noted, background) => {
    prints = noted.filter(step => step.animal.species == page)
    if prints.last() is some(latest) {
      print_tile(latest, :by_stride, prints.size > 1, background)
    } else {
      ground_tile(morning.ground(square), :filled, background)
    }
  })
}

// A page can't tell when a step was taken, or why, or which hare took it.
pub proof fn pages_give_nothing_away(one: Step, other: Step, has_others: Bool, background: Color) {
  require one.animal.species == other.animal.species
  require one.heading == other.heading, one.motive.gait == other.motive.gait
  claim print_tile(one, :by_stride, has_others, background)
    == print_tile(other, :by_stride, has_others, background)
}
