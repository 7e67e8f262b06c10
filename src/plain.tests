// The rules about prints, worked out slowly from the night's list of steps, for tests to compare
// the game with. The numbers come from README.md and NOTES.md, and nothing here asks the snow about
// its piles.
import ./grid { Square }
import ./night { Night }
import ./steps { Species, Step, Time }

// Returns the steps that have left a print on this square by now, from the earliest to the latest.
fn prints_made(night: Night, square: Square, now: Time) -> List<Step> {
  if night.snow.wood.ground(square) is not :snow { return [] }
  night.snow.steps
    .filter(step => step.to == square and step.time < now)
    .sorted_by(step => step.time)
}

// Returns those of the latest three that are less than three and a half hours old.
pub fn readable(night: Night, square: Square, now: Time) -> List<Step> {
  prints_made(night, square, now).last_items(3).filter(step => now - step.time < 12_600)
}

// Returns how a square looks from standing height, with no note of it.
pub fn ground_text(night: Night, square: Square, now: Time) -> Text {
  match night.snow.wood.ground(square) {
    :ice => "~ "
    :brambles => "##"
    :pine => "▟▙"
    :birch => "▐▌"
    :snow => {
      latest = prints_made(night, square, now).last() else return "  "
      if now - latest.time < 12_600 {
        "• "
      } else if now - latest.time < 15_000 {
        "· "
      } else {
        "  "
      }
    }
  }
}

// Returns how a page of the notebook shows a square that she noted at this time. It tells the
// stride by its length, as she would.
pub fn page_text(night: Night, page: Species, square: Square, noted_at: Time) -> Text {
  if night.snow.wood.ground(square) is not :snow { return ground_text(night, square, noted_at) }
  prints = readable(night, square, noted_at).filter(step => step.animal.species == page)
  latest = prints.max_by(step => step.time) else return "  "
  percent = 100 * latest.stride_cm() / page.walking_stride_cm
  letters = if percent < 75 { "cC" } else if percent < 200 { "wW" } else { "rR" }
  "{letters.char_list()[if prints.size > 1 { 1 } else { 0 }]}{latest.heading.arrow}"
}

const seven = 25_200

fn can_read(night: Night, step: Step, now: Time) -> Bool { readable(night, step.to, now).has(step) }

pub fn can_read_at_seven(night: Night, step: Step) -> Bool { can_read(night, step, seven) }

// A stalk that led to a chase: when the fox sprang, and its steps before and after.
pub data Hunt { sprang: Time, creeps: List<Step>, bounds: List<Step> }

// This goes by the night's events, where the game goes by the fox's trail.
pub fn hunts(night: Night) -> List<Hunt> {
  trail = night.snow.steps.filter(step => step.animal is :fox)
  var found = List<Hunt>()
  for index, event in night.events {
    if event.happening is not :gave_chase { continue }
    (began, ended) = (night.events[index - 1], night.events[index + 1])
    expect began.happening is :began_stalk and ended.happening is :lost_hare
    found.push(Hunt {
      sprang: event.time,
      creeps: trail.filter(step => began.time <= step.time < event.time),
      bounds: trail.filter(step => event.time < step.time <= ended.time),
    })
  }

  found
}

// Whether every chase with a bound to read now has some of its own creeping to read too.
pub fn chases_show_creeping(night: Night, now: Time = seven) -> Bool {
  hunts(night).all(hunt => {
    hunt.creeps.any(step => can_read(night, step, now))
      or not hunt.bounds.any(step => can_read(night, step, now))
  })
}

// Whether the fox's last step before it first fled can be read now.
pub fn fright_shows_walking(night: Night, now: Time = seven) -> Bool {
  trail = night.snow.steps.filter(step => step.animal is :fox)
  bolt = trail.find_where(step => step.motive is :fleeing) else return false
  can_read(night, trail[bolt - 1], now)
}

// Whether a bound from the fright, and a step beside the bed, can be read now.
pub fn answers_left_prints(night: Night, now: Time = seven) -> Bool {
  fright = night.events.first_where(
    event => event.happening is :startled_by_deer | :startled_by_snow
  ) else return false
  sleep = night.events.first_where(event => event.happening is :fell_asleep) else return false
  trail = night.snow.steps.filter(step => step.animal is :fox)
  bounds = trail.filter(step => step.motive is :fleeing and step.from == fright.place)
  by_bed = trail.filter(step => step.motive is :going_to_bed and step.to.distance(sleep.place) == 1)
  bounds.any(step => can_read(night, step, now)) and by_bed.any(step => can_read(night, step, now))
}

// Returns the squares from which a chase looks like a fright now: she can read its first bound, and
// the fox's prints where it sprang have a walk and no creep. She tells those by their strides.
pub fn lookalike_chases(night: Night, now: Time = seven) -> List<Square> {
  hunts(night).filter_map(hunt => {
    bound = try hunt.bounds.first()
    pile = readable(night, bound.from, now).filter(step => step.animal is :fox)
    has_walk = pile.any(step => 30 < step.stride_cm() < 100)
    has_creep = pile.any(step => step.stride_cm() <= 30)
    if can_read(night, bound, now) and has_walk and not has_creep { bound.from } else { none }
  })
}

// Whether a mark on one of those squares wouldn't find the fright.
fn chase_mimics_fright(night: Night, now: Time = seven) -> Bool {
  night.events.any(event => {
    event.happening is :startled_by_deer | :startled_by_snow
      and lookalike_chases(night, now).any(square => square.distance(event.place) > 2)
  })
}

// The parts of the rule for a fair start, as NOTES.md gives it.
pub type Rule =
  | answers_prints_last
  | walking_print_lasts
  | chases_show_creeping
  | no_chase_mimics_fright

const ten_minutes = 600

// The clues have to last for ten minutes, and chases are judged as she sets out.
pub fn broken_rules(night: Night, start: Time = seven) -> List<Rule> {
  Rule.all.filter(rule => not keeps(night, rule, start))
}

fn keeps(night: Night, rule: Rule, start: Time) -> Bool {
  match rule {
    :answers_prints_last => answers_left_prints(night, start + ten_minutes)
    :walking_print_lasts => fright_shows_walking(night, start + ten_minutes)
    :chases_show_creeping => chases_show_creeping(night, start)
    :no_chase_mimics_fright => not chase_mimics_fright(night, start)
  }
}

pub fn is_fair(night: Night, start: Time = seven) -> Bool {
  Rule.all.all(rule => keeps(night, rule, start))
}
