// One whole night, lived minute by minute before the tracker arrives.
import random { Rng }
import ./body { World }
import ./events { Event }
import ./fox { Fox }
import ./grazer { Grazer }
import ./grid { Square }
import ./snow { Snow }
import ./steps { Animal, hour, minute }
import ./wood { Wood }

pub const beginning = 3 * hour
pub const dawn = 7 * hour

// Within each minute the animals take turns, this many seconds apart, so no two steps tie.
const turn_seconds = 10

const hares = [Animal.first_hare, Animal.second_hare, Animal.third_hare]

pub type Night { pub readonly snow: Snow, pub readonly events: List<Event> }

pub fn Night.live(edit rng: Rng) -> Night {
  wood = Wood.grow(edit rng)
  var homes = copy wood.thickets
  rng.shuffle(edit homes)
  var grazers = List.filled_by(hares.size, index => Grazer(hares[index], homes[index]))
  grazers.push(Grazer(:deer, edge_square(edit rng)))

  var world = World { snow: Snow(wood), rng: random.new(rng.next()), now: beginning }
  var fox = Fox(edit world, edge_square(edit rng), bed: homes[hares.size])
  for time in beginning..dawn by minute {
    world.now = time
    for edit grazer in grazers {
      if fox.alarms(grazer.body) { grazer.alarm(fox.body.at) }
      grazer.act(edit world)
      world.now += turn_seconds
    }

    fox.act(edit world, grazers)
  }

  Night { snow: world.snow, events: fox.events }
}

// Returns a square on the north or the south edge, where an animal can come into the wood.
fn edge_square(edit rng: Rng) -> Square {
  Square { x: rng.below(grid.width), y: if rng.chance(0.5) { 0 } else { grid.height - 1 } }
}
