// A hare or the deer. It wanders from one meal to the next, and goes home before dawn.
import ./body { Body, World }
import ./grid { Square }
import ./steps { Animal, Time, hour, minute }

const home_time = 6 * hour + 30 * minute

// How far a hare strays from its thicket, in squares.
const hare_range = 9

type Plan = feeding(until: Time) | walking(to: Square)

pub type Grazer { pub readonly body: Body, home: Square, plan: Plan }

pub fn Grazer.new(animal: Animal, home: Square) -> Grazer {
  Grazer { body: Body(animal, home), home, plan: :feeding(0) }
}

// Lives one minute.
pub fn Grazer.act(edit self, edit world: World) {
  if world.now >= home_time {
    if @body.at != @home { @body.approach(edit world, @home, :going_to_bed) }
    return
  }

  match @plan {
    :feeding(until) => if world.now >= until { @plan = :walking(@next_meal(edit world)) }
    :walking(meal) => {
      @body.approach(edit world, meal, :roaming)
      if @body.at.distance(meal) <= 1 {
        @plan = :feeding(world.now + world.rng.between(18, 40) * minute)
      }
    }
  }
}

fn Grazer.next_meal(self, edit world: World) -> Square {
  loop {
    meal = world.snow.wood.random_snow(edit world.rng)
    is_in_range = @body.animal.species is :deer or meal.distance(@home) <= hare_range
    if is_in_range and meal.distance(@body.at) >= 4 { return meal }
  }
}
