// When it's fair to set out after a night's two answers. The rule comes twice: first as spec
// functions for the claims, and then as the code that the game runs. They're kept apart on purpose,
// so that one slip can't change both.
import ./events { Event }
import ./grid { Square }
import ./night { Night }
import ./questions { Question, found_within }
import ./snow { Snow }
import ./steps { Gait, Step, Time, minute }

// The claims have their own numbers too.
pub const seven = 7 * 3600
pub const ten_minutes = 600

// A time that she can ask to set out at.
pub type Start = Time where seven <= it <= seven + 90 * 60

// The whole rule. The game asks only about events that left prints that she has time to read, and
// creeping is how she tells a chase from the fright. Chases are judged only at the start itself.
pub spec fn is_fair(night: Night, fright: Event, sleep: Event, start: Start) -> Bool {
  shows_clues(night, :startled, fright, start + ten_minutes)
    and shows_clues(night, :sleeping, sleep, start + ten_minutes)
    and every_chase_shows_creeping(night.snow, start)
    and no_chase_mimics_fright(night.snow, fright, start)
}

// The event is one of this night's, and its prints can be read now. The fright has to have left
// two: the walk onto its square, and a bound from it.
pub spec fn shows_clues(night: Night, question: Question, event: Event, now: Time) -> Bool {
  night.events.has(event)
    and (any step in night.snow.steps { is_evidence(night, question, event, step, now) })
    and if question is :startled { shows_walk_up_to(night.snow, event, now) }
}

// Whether the fox's last step before the event was a walking one onto its square, and can be read.
pub spec fn shows_walk_up_to(snow: Snow, event: Event, now: Time) -> Bool {
  any step in snow.steps {
    step.time < event.time
      and step.to == event.place
      and step.motive.gait is :walk
      and is_fox_print(snow, step, now)
      and every other in snow.steps {
        if other.animal is :fox and other.time < event.time { other.time <= step.time }
      }
  }
}

// Whether the event is the one that's asked about, and left this print, which can be read now.
// It's kept apart from `answers` and `is_left_by`, so that a slip in those can't change the claims.
pub spec fn is_evidence(
  night: Night,
  question: Question,
  event: Event,
  step: Step,
  now: Time,
) -> Bool {
  is_its_print = match (question, event.happening) {
    (:startled, :startled_by_deer | :startled_by_snow) =>
      step.motive is :fleeing and step.from == event.place
    (:sleeping, :fell_asleep) => step.motive is :going_to_bed
      and grid.is_within(step.to, event.place, 1)
      and step.to != event.place
    else => false
  }

  is_its_print and is_fox_print(night.snow, step, now)
}

pub spec fn is_fox_print(snow: Snow, step: Step, now: Time) -> Bool {
  step.animal is :fox and snow.readable(step.to, now).has(step)
}

// Wherever she can read a bound of a chase, she can read some of the creeping that led to it.
spec fn every_chase_shows_creeping(snow: Snow, now: Time) -> Bool {
  every at, bound in snow.steps {
    if bound.motive is :chasing and is_fox_print(snow, bound, now) {
      hunt_shows_creeping(snow, at, now)
    }
  }
}

// Whether one of the first `end` steps is a creep that can be read, since which the fox has only
// hunted. An earlier stalk doesn't count, since the fox walks between hunts.
spec fn hunt_shows_creeping(snow: Snow, end: Int, now: Time) -> Bool {
  any at, creep in snow.steps {
    at < end
      and creep.motive is :stalking
      and is_fox_print(snow, creep, now)
      and every later, step in snow.steps {
        if at < later < end and step.animal is :fox { step.motive is :stalking | :chasing }
      }
  }
}

// No chase that's more than two squares from the fright seems to have broken out of a walk.
pub spec fn no_chase_mimics_fright(snow: Snow, fright: Event, now: Time) -> Bool {
  every at, bound in snow.steps {
    if bound.motive is :chasing and not is_mid_chase(snow, at) and is_fox_print(snow, bound, now) {
      grid.is_within(bound.from, fright.place, 2)
        or shows_gait(snow, bound.from, :creep, now)
        or not shows_gait(snow, bound.from, :walk, now)
    }
  }
}

// Whether the fox's last step among the first `end` is a bound of a chase.
spec fn is_mid_chase(snow: Snow, end: Int) -> Bool {
  any at, bound in snow.steps {
    at < end
      and bound.animal is :fox
      and bound.motive is :chasing
      and every later, step in snow.steps {
        if at < later < end { step.animal is not :fox }
      }
  }
}

spec fn shows_gait(snow: Snow, square: Square, gait: Gait, now: Time) -> Bool {
  any step in snow.readable(square, now) { step.animal is :fox and step.motive.gait == gait }
}

// The answers' prints have to last this long after she sets out, so that she can get to them.
const time_to_get_there = 10 * minute

pub fn can_set_out(night: Night, fright: Event, sleep: Event, start: Start) -> Bool {
  claim if night.events.has(fright) and night.events.has(sleep) {
    result == is_fair(night, fright, sleep, start)
  }

  needed_until = start + time_to_get_there
  can_read_clues(night, :startled, fright, needed_until)
    and can_read_clues(night, :sleeping, sleep, needed_until)
    and not has_chase_without_creeping(night.snow, start)
    and not has_chase_mimicking_fright(night.snow, fright, start)
}

fn can_read_clues(night: Night, question: Question, event: Event, now: Time) -> Bool {
  claim if night.events.has(event) { result == shows_clues(night, question, event, now) }

  answers(event, question)
    and night.snow.steps.any(step => {
      is_left_by(step, question, event) and can_read(night.snow, step, now)
    })
    and (question is not :startled or can_read_walk_up_to(night.snow, event, now))
}

pub fn answers(event: Event, question: Question) -> Bool {
  match question {
    :startled => event.happening is :startled_by_deer | :startled_by_snow
    :sleeping => event.happening is :fell_asleep
  }
}

// A fright leaves the fox's bound from the spot. Going to sleep leaves a step beside the bed.
fn is_left_by(step: Step, question: Question, event: Event) -> Bool {
  step.animal is :fox and match question {
    :startled => step.motive is :fleeing and step.from == event.place
    :sleeping => step.motive is :going_to_bed and step.to.distance(event.place) == 1
  }
}

fn can_read_walk_up_to(snow: Snow, event: Event, now: Time) -> Bool {
  claim result == shows_walk_up_to(snow, event, now)

  arrival =
    snow.steps.last_where(step => step.animal is :fox and step.time < event.time) else return false
  arrival.to == event.place and arrival.motive.gait is :walk and can_read(snow, arrival, now)
}

fn can_read(snow: Snow, step: Step, now: Time) -> Bool { snow.readable(step.to, now).has(step) }

// Follows the fox's trail, looking for a chase that can be read though none of its stalk can.
fn has_chase_without_creeping(snow: Snow, now: Time) -> Bool {
  claim result == not every_chase_shows_creeping(snow, now)

  var has_read_creeping = false
  for at, step in snow.steps {
    invariant has_read_creeping == hunt_shows_creeping(snow, at, now)

    if step.animal is not :fox { continue }
    match step.motive {
      :stalking => if can_read(snow, step, now) { has_read_creeping = true }
      :chasing => if not has_read_creeping and can_read(snow, step, now) { return true }
      :roaming | :fleeing | :going_to_bed => has_read_creeping = false
    }
  }

  false
}

// Follows the fox's trail, looking for a chase that seems to break out of a walk, too far from the
// fright for a mark there to find it.
fn has_chase_mimicking_fright(snow: Snow, fright: Event, now: Time) -> Bool {
  claim result == not no_chase_mimics_fright(snow, fright, now)

  var was_chasing = false
  for at, step in snow.steps {
    invariant was_chasing == is_mid_chase(snow, at)

    if step.animal is not :fox { continue }
    is_first_bound = step.motive is :chasing and not was_chasing
    is_far = step.from.distance(fright.place) > found_within
    if is_first_bound and is_far and looks_startled(snow, step, now) { return true }
    was_chasing = step.motive is :chasing
  }

  false
}

fn looks_startled(snow: Snow, bound: Step, now: Time) -> Bool {
  pile = snow.readable(bound.from, now)
  can_read(snow, bound, now)
    and pile.any(step => step.animal is :fox and step.motive.gait is :walk)
    and not pile.any(step => step.animal is :fox and step.motive.gait is :creep)
}
