// The things that happen to the fox in a night.
import ./grid { Square }
import ./steps { Time }

pub table Happening | caption: Str {
  searched_thicket  | "The fox hunts voles in the brambles."
  backtracked       | "It leaves by treading on its own prints."
  fell_asleep       | "The fox curls up in the brambles and sleeps."
}

// `place` is where the fox was.
pub data Event { happening: Happening, place: Square, time: Time }
