// The things that happen to the fox in a night.
import ./grid { Square }
import ./steps { Time }

pub table Happening | caption: Str {
  searched_thicket  | "The fox hunts voles in the brambles."
  backtracked       | "It leaves by treading on its own prints."
  began_stalk       | "The fox sees a hare, and creeps closer."
  gave_chase        | "It springs, and the hare runs."
  lost_hare         | "The hare gets away."
  startled_by_deer  | "The deer snorts. The fox is startled, and bolts!"
  startled_by_snow  | "Snow thumps down from a pine. The fox is startled, and bolts!"
  fell_asleep       | "The fox curls up in the brambles and sleeps."
}

// `place` is where the fox was.
pub data Event { happening: Happening, place: Square, time: Time }
