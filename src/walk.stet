// The tracker's morning: where she is, what she has seen and noted, and where she has put her
// marks.
import ./fairness { Start, ten_minutes }
import ./grid { Heading, Square }
import ./mystery { Lateness, Mystery }
import ./questions { Question, Verdict }
import ./snow { Clarity, Snow, is_in_order }
import ./steps { Step, Time }
import ./wood { Ground }

// Time passes only when she does something. These are in seconds.
const pace_time = 6
const crawl_time = 30
const kneel_time = 30

// How far she sees dents in the snow, and how far she can read prints from her knees, in squares.
pub const sight = 6
const reach = 1

// The prints that she read on one square, from the bottom up, and when she read them.
pub data Note { time: Time, prints: List<Step> }

pub type Walk {
  pub readonly mystery: Frozen<Mystery>,
  pub readonly at: Square = wood.gate,
  pub readonly set_out: Start,
  pub readonly now: Time,
  pub readonly is_kneeling: Bool = false,
  pub readonly marks: Map<Question, Square> = Map(),
  seen: Set<Square> = Set(),
  // Snow can't fill these.
  notes: Map<Square, Note> = Map(),
}
  // However late she asked to set out, the questions were fair when she did.
  claim @mystery.is_fair_at(@set_out)
  claim @set_out <= @now
  claim every method { @set_out == old @set_out }

  claim every square, note in @notes { is_true_note(@mystery.night.snow, square, note.prints) }
  claim every method { notes_follow(old @notes, self) }

  // Whatever she does, the night stays as it was, and the clock never goes back to unfill a print.
  claim every method { identical(@mystery, old @mystery) and @now >= old @now }

// A note holds only steps that were really taken onto its square, with later ones over earlier.
spec fn is_true_note(snow: Snow, square: Square, pile: [Step]) -> Bool {
  is_in_order(pile) and every step in pile { snow.steps.has(step) and step.to == square }
}

// A note never changes. A new one is made from her knees, of her square or one next to it, and
// holds the time and exactly the prints that can be read there at that moment.
spec fn notes_follow(before: Map<Square, Note>, after: Walk) -> Bool {
  every square: Square {
    after.notes.get(square) == before.get(square)
      or (not before.has(square)
        and after.is_kneeling
        and grid.is_within(after.at, square, 1)
        and after.notes.get(square) is some(note)
        and note.time == after.now
        and note.prints == after.snow().readable(square, after.now))
  }
}

// While she kneels, none of those nine squares is left without a note.
spec fn has_noted_around(walk: Walk) -> Bool {
  every square: Square {
    if walk.is_kneeling and grid.is_within(walk.at, square, 1) { walk.notes.has(square) }
  }
}

pub fn Walk.new(take mystery: Mystery, late: Lateness = 0) -> Walk {
  // The walk begins at the very time for which the questions were found fair.
  claim result.now == result.set_out and result.set_out == (old mystery).latest_fair_start(late)
  claim if late == 0 { result.now == 7 * 3600 }

  // Lying in changes the clock, and not the night.
  claim identical(result.mystery, Frozen.of(old mystery))
  claim result.at == wood.gate and result.marks.is_empty()
  claim not result.is_kneeling and every square: Square { not result.notes.has(square) }

  set_out = mystery.latest_fair_start(late)
  var walk = Walk { mystery: Frozen.of(mystery), set_out, now: set_out }
  walk.look_around()
  walk
}

// The snow of her night.
pub fn Walk.snow(self) -> read Snow {
  claim identical(result, @mystery.night.snow)

  @mystery.night.snow
}

pub fn Walk.ground(self, square: Square) -> Ground {
  claim result == @mystery.night.snow.wood.ground(square)

  @snow().wood.ground(square)
}

// Lying in never sends her after an answer that the snow has already wiped out: as she sets out,
// there's a fox's print on it or beside it that's less than three and a half hours old.
//
// `evidence_is_in_reach` implies this today, but it's worded in the spec functions of fairness, and
// would weaken along with them. This goes by the night's steps alone, so it fails if the rule and
// its code are both loosened, say to take a print far from the bed as a clue.
pub proof fn no_answer_is_snowed_under(walk: Walk, question: Question) {
  spec snow = walk.snow()
  claim any step in snow.steps {
    step.animal is :fox
      and snow.wood.ground(step.to) is :snow
      and grid.is_within(step.to, walk.mystery.event(question).place, 1)
      and walk.set_out - step.time < 3 * 3600 + 1800
  }

  prove any step in snow.steps {
    step.animal is :fox
      and grid.is_within(step.to, walk.mystery.event(question).place, 1)
      and snow.readable(step.to, walk.set_out + ten_minutes).has(step)
  } by {
    cases question
  }
}

// Walks or crawls one square. Returns false if something's in the way, which takes no time.
pub fn Walk.go(edit self, heading: Heading) -> Bool {
  claim result == ((old @at).moved(heading) is some(ahead) and @ground(ahead) is :snow | :ice)

  claim if result {
    (old @at).moved(heading) == @at
      and @now == old @now + (if @is_kneeling { 30 } else { 6 })
      and has_noted_around(self)
  } else {
    identical(self, old self)
  }

  claim @is_kneeling == old @is_kneeling and identical(@marks, old @marks)

  next = @at.moved(heading) else return false
  if not @ground(next).is_walkable { return false }
  @at = next
  @now += if @is_kneeling { crawl_time } else { pace_time }
  @look_around()
  @take_notes()
  true
}

pub fn Walk.kneel_or_stand(edit self) {
  claim @is_kneeling != old @is_kneeling and @now == old @now + (if @is_kneeling { 30 } else { 0 })
  claim has_noted_around(self)
  claim @at == old @at and identical(@marks, old @marks)

  @is_kneeling = not @is_kneeling
  if @is_kneeling { @now += kneel_time }
  @take_notes()
}

// Puts this question's mark on the square, moving it if it was elsewhere.
pub fn Walk.mark(edit self, question: Question, square: Square) {
  proved require square == @at or @has_seen_open_ground(square)
  claim @marks.get(question) == square
  claim every other: Question {
    other == question or @marks.get(other) == (old @marks).get(other)
  }

  claim identical(self, Walk { ..old self, marks: @marks })

  @marks[question] = square
}

pub spec fn Walk.differs_only_in_marks(self, before: Walk) -> Bool {
  identical(self, Walk { ..before, marks: @marks })
}

pub fn Walk.unmarked(self) -> Question? {
  Question.all.first_where(question => not @marks.has(question))
}

pub fn Walk.mark_for(self, question: Question) -> Square {
  claim @marks.get(question) == result

  @marks.get(question) else panic("marks are judged only once both are placed")
}

pub fn Walk.verdict(self, question: Question) -> Verdict {
  questions.judge(@mark_for(question), @mystery.event(question).place)
}

// How far her mark is from the answer.
pub fn Walk.squares_off(self, question: Question) -> Int {
  claim @mark_is_within(question, result) and not @mark_is_within(question, result - 1)

  @mark_for(question).distance(@mystery.event(question).place)
}

pub spec fn Walk.mark_is_within(self, question: Question, squares: Int) -> Bool {
  @marks.get(question) is some(mark)
    and grid.is_within(mark, @mystery.event(question).place, squares)
}

pub fn Walk.has_seen(self, square: Square) -> Bool { @seen.has(square) }

pub fn Walk.has_seen_open_ground(self, square: Square) -> Bool {
  claim result == (@has_seen(square) and @ground(square) is :snow | :ice)

  @has_seen(square) and @ground(square).is_walkable
}

pub fn Walk.can_see(self, square: Square) -> Bool {
  @at.straight_distance(square) <= F64(sight) + 0.5
}

// Returns none if she has never knelt by this square.
pub fn Walk.note(self, square: Square) -> Note? {
  claim result == @notes.get(square)

  @notes.get(square)
}

// Returns the prints that she has noted on this square, from the bottom up.
pub fn Walk.noted(self, square: Square) -> List<Step> {
  claim is_true_note(@snow(), square, result)
  claim if @notes.get(square) is some(note) { result == note.prints } else { result.is_empty() }

  @notes.get(square)?.prints else []
}

// Returns the prints that can still be read where she is, from the bottom up.
pub fn Walk.prints_here(self) -> List<Step> {
  claim is_true_note(@snow(), @at, result)
  claim every step in result { snow.clarity(step, @now).is_readable }

  // None is held back, so the one that she takes for the top print really is.
  claim result == @snow().readable(@at, @now)

  @snow().readable(@at, @now)
}

pub fn Walk.surface(self, square: Square) -> Clarity { @snow().surface(square, @now) }

// Whether her square will still have a print to read once she has knelt.
pub fn Walk.has_time_to_kneel(self) -> Bool {
  not @snow().readable(@at, @now + kneel_time).is_empty()
}

fn Walk.look_around(edit self) {
  claim identical(self, Walk { ..old self, seen: @seen })

  for square in @at.around(sight) {
    if @can_see(square) { @seen.add(square) }
  }
}

// She takes notes only from her knees.
fn Walk.take_notes(edit self) {
  claim identical(self, Walk { ..old self, notes: @notes })
  claim has_noted_around(self)

  if not @is_kneeling { return }
  for square in @at.around(reach) {
    // A second reading could only show less than the first.
    if not @notes.has(square) {
      @notes[square] = Note { time: @now, prints: @snow().readable(square, @now) }
    }
  }
}
