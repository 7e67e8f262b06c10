// The map in the replay.
import ./grid { Square }
import ./palette
import ./questions { Question }
import ./replay
import ./scene { Scene }
import ./steps { Step }
import ./tiles {
  Tile, animal_tile, badge, ground_tile, is_latest, is_marked, mark_tile, shows_ground, shows_mark,
  trail_tile, answer_text,
}
import ./walk { Walk }

spec fn is_revealed(morning: Walk, scene: Scene, question: Question, square: Square) -> Bool {
  event = morning.mystery.event(question)
  event.place == square and event.time < scene.playback.now
}

spec fn stands_on(scene: Scene, step: Step, square: Square) -> Bool {
  replay.is_last_move(step, scene.snow.steps) and step.to == square
}

// Returns this square as it really was.
pub fn true_tile(morning: Walk, scene: Scene, square: Square) -> Tile {
  // It shows the first of these that's on the square: an answer that the replay has reached, an
  // animal, her mark, the latest print, or the ground.
  spec pile = scene.snow.readable(square, scene.playback.now)
  claim if is_revealed(morning, scene, :startled, square) {
    result.text == answer_text(:startled)
  } else if is_revealed(morning, scene, :sleeping, square) {
    result.text == answer_text(:sleeping)
  } else if any step in scene.snow.steps { stands_on(scene, step, square) } {
    any step in scene.snow.steps {
      stands_on(scene, step, square) and result == animal_tile(step)
    }
  } else if is_marked(morning, square) {
    shows_mark(result, morning, square)
  } else if pile.is_empty() {
    shows_ground(result, scene.snow, square, scene.playback.now)
  } else {
    any step in pile { is_latest(step, pile) and result == trail_tile(step) }
  }

  for question in Question.all {
    event = morning.mystery.event(question)
    if event.place == square and scene.playback.has_shown(event) {
      return badge(answer_text(question), palette.answer)
    }
  }

  if scene.animals.last_where(step => step.to == square) is some(step) { return animal_tile(step) }
  if mark_tile(morning, square) is some(tile) { return tile }
  now = scene.playback.now
  top = scene.snow.readable(square, now).last() else return ground_tile(
    scene.snow.wood.ground(square),
    scene.snow.surface(square, now),
    palette.lit_snow,
  )

  trail_tile(top)
}
