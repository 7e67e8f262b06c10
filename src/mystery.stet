// Picks a night that's fair to ask about, and a fair time to set out.
import random
import ./events { Event }
import ./fairness {
  Start, answers, can_set_out, is_evidence, is_fair, is_fox_print, no_chase_mimics_fright, seven,
  shows_clues, shows_walk_up_to, ten_minutes,
}
import ./grid { Square }
import ./night { Night, dawn }
import ./questions { Question }
import ./snow
import ./steps { Time, minute }
import ./wood

// How many minutes after 7:00 she asks to set out.
pub type Lateness = Int where 0 <= it <= 90

// A night, and the two events that she's asked about.
pub type Mystery { pub readonly night: Night, fright: Event, sleep: Event }
  // A walk can always begin at 7:00.
  claim is_fair(@night, @fright, @sleep, seven)

pub spec fn Mystery.is_fair_at(self, start: Start) -> Bool {
  is_fair(@night, @fright, @sleep, start)
}

// Returns none if the night has no two answers that are fair at 7:00.
pub fn Mystery.of(take night: Night) -> Mystery? {
  claim if result is some(mystery) {
    identical(mystery.night, old night)
  } else {
    every fright in (old night).events {
      every sleep in (old night).events { not is_fair(old night, fright, sleep, seven) }
    }
  }

  for fright in night.events {
    if not answers(fright, :startled) { continue }
    fair_sleep = night.events.first_where(sleep => {
      answers(sleep, :sleeping) and can_set_out(night, fright, sleep, dawn)
    })

    if fair_sleep is some(sleep) { return Mystery { night, fright, sleep } }
  }

  none
}

// Lives one night after another until one is fair. About two in three are.
pub fn Mystery.generate(seed: u64) -> Mystery {
  var rng = random.new(seed)
  loop {
    if Mystery.of(Night.live(edit rng)) is some(mystery) { return mystery }
  }
}

// Returns the time that she asks for if the night is still fair then, or else the latest minute
// before it that is. Each minute has to be tried, since fairness comes and goes: a chase misleads
// only from when its creeping fills until its own bounds do.
pub fn Mystery.latest_fair_start(self, late: Lateness) -> Start {
  claim @is_fair_at(result)
  claim seven <= result <= seven + 60 * late and result % 60 == 0
  claim every minutes in 0..=late {
    if @is_fair_at(seven + 60 * minutes) { seven + 60 * minutes <= result }
  }

  for minutes in reverse 1..=late {
    start = dawn + minutes * minute
    if can_set_out(@night, @fright, @sleep, start) { return start }
  }

  dawn
}

pub fn Mystery.event(self, question: Question) -> Event {
  claim shows_clues(@night, question, result, seven + ten_minutes)
  claim if question is :startled { no_chase_mimics_fright(@night.snow, result, seven) }

  match question {
    :startled => @fright
    :sleeping => @sleep
  }
}

// However late she sets out, she can walk from the gate to each clue in 77 moves or fewer, and it
// can be read until she has had 6 seconds for each of those and 30 to kneel.
pub proof fn evidence_is_in_reach(mystery: Mystery, question: Question, start: Start, now: Time) {
  require mystery.is_fair_at(start), start <= now <= start + 77 * 6 + 30

  spec night = mystery.night
  claim any step in night.snow.steps {
    is_evidence(night, question, mystery.event(question), step, now)
      and night.snow.wood.is_in_reach(step.to, 77)
  }

  claim shows_walk_up_to(night.snow, mystery.event(:startled), now)
    and night.snow.wood.is_in_reach(mystery.event(:startled).place, 77)

  prove every step in night.snow.steps {
    if is_fox_print(night.snow, step, start + ten_minutes) {
      is_fox_print(night.snow, step, now) and night.snow.wood.ground(step.to) is :snow
    }
  } by {
    snow.prints_never_return(night.snow, step.to, now, start + ten_minutes)
  }

  prove every square: Square {
    if night.snow.wood.ground(square) is :snow { night.snow.wood.is_in_reach(square, 77) }
  } by {
    wood.every_open_square_is_in_reach(night.snow.wood, square, 77)
  }
}
