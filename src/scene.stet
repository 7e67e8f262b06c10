// The night as far as the replay has shown it.
import ./grid { Square }
import ./replay { Replay }
import ./snow { Snow }
import ./steps { Animal, Step }
import ./walk { Walk }

pub type Scene {
  pub readonly playback: Replay,
  pub readonly snow: Snow,
  pub readonly animals: List<Step>,
}
  // `animals` has the step that brought each to where it is, and no other.
  claim every step: Step { @animals.has(step) == replay.is_last_move(step, @snow.steps) }

pub fn Scene.new(morning: Walk, playback: Replay) -> Scene {
  // It's the very night whose prints she walked among.
  spec snow = morning.snow()
  claim result.snow.steps == snow.steps.filter(step => step.time < playback.now)
  claim identical(result.snow.wood, snow.wood) and result.playback == playback

  snow = playback.snow(morning.mystery.night)
  Scene {
    playback,
    animals: Animal.all.filter_map(animal => replay.latest_step(snow, animal)),
    snow,
  }
}

// The view follows the fox, from where it's about to come into the wood. It aims at the middle of
// the last few steps, so that it doesn't jerk at each bound.
pub fn Scene.focus(self, morning: Walk) -> Square {
  trail = @snow.steps.filter(step => step.animal is :fox)
  recent = trail.last_items(4)
  if not recent.is_empty() {
    (x, y) = (recent.sum(step => Int(step.to.x)), recent.sum(step => Int(step.to.y)))
    return Square { x: x / recent.size, y: y / recent.size }
  }

  first = morning.snow().steps.first_where(step => step.animal is :fox)
  first?.from else panic("the fox of a fair night has moved")
}
