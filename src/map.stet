// Draws the wood from above. Each square is two columns wide, which makes it look square.
import random
import extra/tui { Color, Frame, Style }
import ./grid { Square }
import ./notebook { Notebook }
import ./palette
import ./questions { Question }
import ./replay
import ./scene { Scene }
import ./steps { Species, Step }
import ./tiles {
  Tile, animal_tile, badge, bare, fog, ground_tile, is_latest, is_marked, mark_tile, print_tile,
  shows_ground, shows_mark, shows_print, tracker, trail_tile, truth_text, unseen,
}
import ./walk { Walk }

// The share of squares that have a flake over them at any moment.
const flake_density = 0.02

// Draws as much of the wood as fits, with `focus` as near the middle as the edges allow.
pub fn draw(edit frame: Frame, focus: Square, tile_of: fn(Square) -> Tile) {
  (across, down) = (frame.columns / 2, frame.rows)
  (left, top) = (first_shown(focus.x, across, grid.width), first_shown(focus.y, down, grid.height))
  for row in 0..down {
    for column in 0..across {
      square = grid.square_at(left + column, top + row) else continue
      tile = tile_of(square)
      frame.put(2 * column, row, tile.text, tile.style)
    }
  }
}

// It's negative if there's room to spare, which centers the wood.
fn first_shown(focus: Int, room: Int, size: Int) -> Int {
  if room >= size { (size - room) / 2 } else { (focus - room / 2).clamp(0, size - room) }
}

expect first_shown(0, 20, 30) == 0
  and first_shown(15, 20, 30) == 5
  and first_shown(29, 20, 30) == 10

expect first_shown(29, 40, 30) == -5

// Returns this square as the tracker knows it.
pub fn known_tile(morning: Walk, square: Square) -> Tile {
  // Unless she or a mark is on it, a square shows the latest print that she noted there. With no
  // note it shows just the ground, and any dent as it is now.
  spec truth = morning.mystery.night.snow
  spec noted = morning.noted(square)
  claim if square != morning.at and not is_marked(morning, square) and morning.has_seen(square) {
    if noted.is_empty() {
      shows_ground(result, truth, square, morning.now)
    } else {
      any step in noted {
        is_latest(step, noted) and shows_print(result, step, :by_species, noted.size > 1)
      }
    }
  }

  // A square that she hasn't seen gives nothing away.
  claim if square != morning.at
      and not is_marked(morning, square)
      and not morning.has_seen(square) {
    result == Tile { text: "░░", style: Style { color: palette.mist, background: palette.dusk } }
  }

  if covering_tile(morning, square) is some(tile) { return tile }
  if not morning.has_seen(square) { return fog }

  background = light_on(morning, square)
  notes = morning.noted(square)
  if notes.last() is some(top) {
    return print_tile(top, :by_species, notes.size > 1, background)
  }

  ground_tile(morning.mystery.night.snow.wood.ground(square), morning.surface(square), background)
}

// Returns her or a mark, if either is on this square.
fn covering_tile(morning: Walk, square: Square) -> Tile? {
  if square != morning.at { return mark_tile(morning, square) }
  tracker
}

fn light_on(morning: Walk, square: Square) -> Color {
  if morning.can_see(square) { palette.lit_snow } else { palette.shaded_snow }
}

// Returns this square as the open notebook shows it.
pub fn notebook_tile(morning: Walk, book: Notebook, square: Square) -> Tile {
  // She and the marks cover the page as they do the walk's map, except under the cursor.
  spec on_page = page_tile(morning, book.page, square)
  claim if square == book.cursor {
    result.text == on_page.text and result.style.reverse
  } else if square == morning.at {
    result.text == "@ "
  } else if is_marked(morning, square) {
    shows_mark(result, morning, square)
  } else {
    result == on_page
  }

  tile = page_tile(morning, book.page, square)
  if square == book.cursor { return badge(tile.text, palette.cursor) }
  covering_tile(morning, square) else tile
}

fn page_tile(morning: Walk, page: Species, square: Square) -> Tile {
  // A noted square shows the latest print of this species in its note, or else ground with no dent.
  // The snow as it is now shows only where she has no note.
  spec truth = morning.mystery.night.snow
  spec of_page = morning.noted(square).filter(step => step.animal.species == page)
  claim if not morning.has_seen(square) {
    result == Tile { text: "░░", style: Style { color: palette.mist, background: palette.dusk } }
  } else if morning.note(square) is none {
    shows_ground(result, truth, square, morning.now)
  } else if of_page.is_empty() {
    result == ground_tile(truth.wood.ground(square), :filled, result.style.background)
  } else {
    any step in of_page {
      is_latest(step, of_page) and shows_print(result, step, :by_stride, of_page.size > 1)
    }
  }

  if not morning.has_seen(square) { return fog }

  ground = morning.mystery.night.snow.wood.ground(square)
  background = light_on(morning, square)
  note = morning.note(square) else return ground_tile(ground, morning.surface(square), background)
  prints = note.prints.filter(step => step.animal.species == page)
  if prints.last() is some(latest) {
    return print_tile(latest, :by_stride, prints.size > 1, background)
  }

  ground_tile(ground, :filled, background)
}

// A page can't tell when a step was taken, or why, or which hare took it.
pub proof fn pages_give_nothing_away(one: Step, other: Step, has_others: Bool, background: Color) {
  require one.animal.species == other.animal.species
  require one.heading == other.heading, one.motive.gait == other.motive.gait
  claim print_tile(one, :by_stride, has_others, background)
    == print_tile(other, :by_stride, has_others, background)
}

// Adds any flake that's passing this square. Each beat they fall a row, and every other beat the
// wind moves them east. They pass behind anything that she might want to look at.
pub fn with_flake(take tile: Tile, square: Square, beat: Int) -> Tile {
  claim (old tile).text == "░░" or (old tile).text == "  " or result == old tile

  var rng = random.stream(square.x - beat / 2, square.y - beat)
  if not (tile.text == unseen or tile.text == bare) or not rng.chance(flake_density) { return tile }
  Tile { text: "* ", style: Style { ..tile.style, color: palette.flake } }
}

spec fn is_revealed(morning: Walk, scene: Scene, question: Question, square: Square) -> Bool {
  event = morning.mystery.event(question)
  event.place == square and event.time < scene.playback.now
}

spec fn stands_on(scene: Scene, step: Step, square: Square) -> Bool {
  replay.is_last_move(step, scene.lying.steps) and step.to == square
}

// Returns this square as it really was.
pub fn true_tile(morning: Walk, scene: Scene, square: Square) -> Tile {
  // It shows the first of these that's on the square: an answer that the replay has reached, an
  // animal, her mark, the latest print, or the ground.
  spec pile = scene.lying.readable(square, scene.playback.now)
  claim if is_revealed(morning, scene, :startled, square) {
    result.text == truth_text(:startled)
  } else if is_revealed(morning, scene, :sleeping, square) {
    result.text == truth_text(:sleeping)
  } else if any step in scene.lying.steps { stands_on(scene, step, square) } {
    any step in scene.lying.steps {
      stands_on(scene, step, square) and result == animal_tile(step)
    }
  } else if is_marked(morning, square) {
    shows_mark(result, morning, square)
  } else if pile.is_empty() {
    shows_ground(result, scene.lying, square, scene.playback.now)
  } else {
    any step in pile { is_latest(step, pile) and result == trail_tile(step) }
  }

  for question in Question.all {
    event = morning.mystery.event(question)
    if event.place == square and scene.playback.has_shown(event) {
      return badge(truth_text(question), palette.truth)
    }
  }

  if scene.animals.last_where(step => step.to == square) is some(step) { return animal_tile(step) }
  if mark_tile(morning, square) is some(tile) { return tile }
  now = scene.playback.now
  top = scene.lying.readable(square, now).last() else return ground_tile(
    scene.lying.wood.ground(square),
    scene.lying.surface(square, now),
    palette.lit_snow,
  )

  trail_tile(top)
}
