// A night that's fair to ask about, and the two events that she's asked about.
import random
import ./events { Event }
import ./grid { Square }
import ./night { Night, dawn }
import ./questions { Question, found_within }
import ./snow { Snow }
import ./steps { Gait, Step, Time, minute }
import ./wood

// How many minutes after 7:00 she asks to set out.
pub type Lateness = Int where 0 <= it <= 90

// The answers' prints have to last this long after she sets out, so that she can get to them.
const time_to_get_there = 10 * minute

// The claims have their own 7:00, so that a slip in `dawn` can't change them.
const seven = 7 * 3600

// A time that she can ask to set out at.
pub type Start = Time where seven <= it <= seven + 90 * 60

pub type Mystery { pub readonly night: Night, startle: Event, sleep: Event }
  // A walk can always begin at 7:00.
  claim is_fair(@night, :startled, @startle, seven)
  claim is_fair(@night, :sleeping, @sleep, seven)
  claim no_chase_misleads(@night.snow, seven)

// Whether a walk may begin at this time. The game asks only about events that left a print that she
// has time to read, and creeping is how she tells a chase from the fright.
pub spec fn Mystery.is_fair_at(self, start: Start) -> Bool {
  is_fair(@night, :startled, @startle, start)
    and is_fair(@night, :sleeping, @sleep, start)
    and no_chase_misleads(@night.snow, start)
}

// The event's prints can still be read ten minutes after the start. The fright has to have left
// two: the walk onto its square, and a bound from it. At the start, no chase may look like it.
spec fn is_fair(night: Night, question: Question, event: Event, start: Start) -> Bool {
  night.events.has(event)
    and (any step in night.snow.steps { is_evidence(night, question, event, step, start + 600) })
    and if question is :startled {
      shows_walk_up_to(night.snow, event, start + 600)
        and no_chase_passes_for(night.snow, event, start)
    }
}

// Whether the fox's last step before the event was a walking one onto its square, and can be read.
spec fn shows_walk_up_to(lying: Snow, event: Event, now: Time) -> Bool {
  any step in lying.steps {
    step.time < event.time
      and step.to == event.place
      and step.motive.gait is :walk
      and is_fox_print(lying, step, now)
      and every other in lying.steps {
        if other.animal is :fox and other.time < event.time { other.time <= step.time }
      }
  }
}

// Whether the event is the one that's asked about, and left this print, which can be read now.
// It's kept apart from `answers` and `is_left_by`, so that a slip in those can't change the claims.
spec fn is_evidence(night: Night, question: Question, event: Event, step: Step, now: Time) -> Bool {
  is_its_print = match (question, event.happening) {
    (:startled, :startled_by_deer | :startled_by_snow) =>
      step.motive is :fleeing and step.from == event.place
    (:sleeping, :fell_asleep) => step.motive is :going_to_bed
      and grid.is_within(step.to, event.place, 1)
      and step.to != event.place
    else => false
  }

  is_its_print and is_fox_print(night.snow, step, now)
}

spec fn is_fox_print(lying: Snow, step: Step, now: Time) -> Bool {
  step.animal is :fox and lying.readable(step.to, now).has(step)
}

// Wherever she can read a bound of a chase, she can read some of the creeping that led to it.
spec fn no_chase_misleads(lying: Snow, now: Time) -> Bool {
  every at, bound in lying.steps {
    if bound.motive is :chasing and is_fox_print(lying, bound, now) {
      hunt_shows_creeping(lying, at, now)
    }
  }
}

// Whether one of the first `end` steps is a creep that can be read, since which the fox has only
// hunted. An earlier stalk doesn't count, since the fox walks between hunts.
spec fn hunt_shows_creeping(lying: Snow, end: Int, now: Time) -> Bool {
  any at, creep in lying.steps {
    at < end
      and creep.motive is :stalking
      and is_fox_print(lying, creep, now)
      and every later, step in lying.steps {
        if at < later < end and step.animal is :fox { step.motive is :stalking | :chasing }
      }
  }
}

// No chase that's more than two squares from the fright seems to have broken out of a walk.
spec fn no_chase_passes_for(lying: Snow, fright: Event, now: Time) -> Bool {
  every at, bound in lying.steps {
    if bound.motive is :chasing
        and not is_mid_chase(lying, at)
        and is_fox_print(lying, bound, now) {
      grid.is_within(bound.from, fright.place, 2)
        or shows_gait(lying, bound.from, :creep, now)
        or not shows_gait(lying, bound.from, :walk, now)
    }
  }
}

// Whether the fox's last step among the first `end` is a bound of a chase.
spec fn is_mid_chase(lying: Snow, end: Int) -> Bool {
  any at, bound in lying.steps {
    at < end
      and bound.animal is :fox
      and bound.motive is :chasing
      and every later, step in lying.steps {
        if at < later < end { step.animal is not :fox }
      }
  }
}

spec fn shows_gait(lying: Snow, square: Square, gait: Gait, now: Time) -> Bool {
  any step in lying.readable(square, now) { step.animal is :fox and step.motive.gait == gait }
}

fn answers(event: Event, question: Question) -> Bool {
  match question {
    :startled => event.happening is :startled_by_deer | :startled_by_snow
    :sleeping => event.happening is :fell_asleep
  }
}

// A fright leaves the fox's bound from the spot. Going to sleep leaves a step beside the bed.
fn is_left_by(step: Step, question: Question, event: Event) -> Bool {
  step.animal is :fox and match question {
    :startled => step.motive is :fleeing and step.from == event.place
    :sleeping => step.motive is :going_to_bed and step.to.distance(event.place) == 1
  }
}

fn fair_event(night: Night, question: Question) -> Event? {
  claim if result is some(event) { is_fair(night, question, event, seven) }
  claim if result is none {
    every event in night.events { not is_fair(night, question, event, seven) }
  }

  night.events.first_where(event => can_ask(night, question, event, dawn))
}

fn can_ask(night: Night, question: Question, event: Event, start: Start) -> Bool {
  claim if night.events.has(event) { result == is_fair(night, question, event, start) }

  needed_until = start + time_to_get_there
  answers(event, question)
    and night.snow.steps.any(step => {
      is_left_by(step, question, event) and can_read(night.snow, step, needed_until)
    })
    and (question is not :startled
      or (can_read_walk_up_to(night.snow, event, needed_until)
        and not has_false_fright(night.snow, event, start)))
}

fn can_read_walk_up_to(lying: Snow, event: Event, now: Time) -> Bool {
  claim result == shows_walk_up_to(lying, event, now)

  arrival =
    lying.steps.last_where(step => step.animal is :fox and step.time < event.time) else return false
  arrival.to == event.place and arrival.motive.gait is :walk and can_read(lying, arrival, now)
}

fn can_read(lying: Snow, step: Step, now: Time) -> Bool { lying.readable(step.to, now).has(step) }

// Follows the fox's trail, looking for a chase that can be read though none of its stalk can.
fn has_misleading_chase(lying: Snow, now: Time) -> Bool {
  claim result == not no_chase_misleads(lying, now)

  var has_read_creeping = false
  for at, step in lying.steps {
    invariant has_read_creeping == hunt_shows_creeping(lying, at, now)

    if step.animal is not :fox { continue }
    match step.motive {
      :stalking => if can_read(lying, step, now) { has_read_creeping = true }
      :chasing => if not has_read_creeping and can_read(lying, step, now) { return true }
      :roaming | :fleeing | :going_to_bed => has_read_creeping = false
    }
  }

  false
}

// Follows the fox's trail, looking for a chase that seems to break out of a walk, too far from the
// fright for a mark there to find it.
fn has_false_fright(lying: Snow, fright: Event, now: Time) -> Bool {
  claim result == not no_chase_passes_for(lying, fright, now)

  var was_chasing = false
  for at, step in lying.steps {
    invariant was_chasing == is_mid_chase(lying, at)

    if step.animal is not :fox { continue }
    is_first_bound = step.motive is :chasing and not was_chasing
    is_far = step.from.distance(fright.place) > found_within
    if is_first_bound and is_far and looks_startled(lying, step, now) { return true }
    was_chasing = step.motive is :chasing
  }

  false
}

fn looks_startled(lying: Snow, bound: Step, now: Time) -> Bool {
  pile = lying.readable(bound.from, now)
  can_read(lying, bound, now)
    and pile.any(step => step.animal is :fox and step.motive.gait is :walk)
    and not pile.any(step => step.animal is :fox and step.motive.gait is :creep)
}

// Returns none if either question would be unfair, or a chase could pass for the fright, at 7:00.
pub fn Mystery.of(take night: Night) -> Mystery? {
  claim if result is some(mystery) {
    identical(mystery.night, old night)
  } else {
    not no_chase_misleads((old night).snow, seven) or any question: Question {
      every event in (old night).events { not is_fair(old night, question, event, seven) }
    }
  }

  startle = try fair_event(night, :startled)
  sleep = try fair_event(night, :sleeping)
  if has_misleading_chase(night.snow, dawn) { return none }
  Mystery { night, startle, sleep }
}

// Lives one night after another until one is fair. About two in three are.
pub fn Mystery.generate(seed: u64) -> Mystery {
  var rng = random.new(seed)
  loop {
    if Mystery.of(Night.live(edit rng)) is some(mystery) { return mystery }
  }
}

// Returns the time that she asks for if the night is still fair then, or else the latest minute
// before it that is. Each minute has to be tried, since fairness comes and goes: a chase misleads
// only from when its creeping fills until its own bounds do.
pub fn Mystery.latest_fair_start(self, late: Lateness) -> Start {
  claim @is_fair_at(result)
  claim seven <= result <= seven + 60 * late and result % 60 == 0
  claim every minutes in 0..=late {
    if @is_fair_at(seven + 60 * minutes) { seven + 60 * minutes <= result }
  }

  for minutes in reverse 1..=late {
    start = dawn + minutes * minute
    if @can_start_at(start) { return start }
  }

  dawn
}

fn Mystery.can_start_at(self, start: Start) -> Bool {
  claim result == @is_fair_at(start)

  can_ask(@night, :startled, @startle, start)
    and can_ask(@night, :sleeping, @sleep, start)
    and not has_misleading_chase(@night.snow, start)
}

pub fn Mystery.event(self, question: Question) -> Event {
  claim is_fair(@night, question, result, seven)

  match question {
    :startled => @startle
    :sleeping => @sleep
  }
}

// However late she sets out, she can walk from the gate to each clue in 77 moves or fewer, and it
// can be read until she has had 6 seconds for each of those and 30 to kneel.
pub proof fn evidence_is_in_reach(mystery: Mystery, question: Question, start: Start, now: Time) {
  require mystery.is_fair_at(start), start <= now <= start + 77 * 6 + 30

  spec truth = mystery.night
  claim any step in truth.snow.steps {
    is_evidence(truth, question, mystery.event(question), step, now)
      and truth.snow.wood.is_in_reach(step.to, 77)
  }

  claim shows_walk_up_to(truth.snow, mystery.event(:startled), now)
    and truth.snow.wood.is_in_reach(mystery.event(:startled).place, 77)

  prove every step in truth.snow.steps {
    if is_fox_print(truth.snow, step, start + 600) {
      is_fox_print(truth.snow, step, now) and truth.snow.wood.ground(step.to) is :snow
    }
  } by {
    snow.prints_never_return(truth.snow, step.to, now, start + 600)
  }

  prove every square: Square {
    if truth.snow.wood.ground(square) is :snow { truth.snow.wood.is_in_reach(square, 77) }
  } by {
    wood.every_open_square_is_in_reach(truth.snow.wood, square, 77)
  }
}
