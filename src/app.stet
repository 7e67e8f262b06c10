// One sitting at the game, and what the player can do in it. This knows nothing about the screen.
import ./grid { Heading }
import ./mystery { Lateness, Mystery }
import ./night { dawn }
import ./notebook { Notebook }
import ./questions { Question }
import ./replay { Replay }
import ./steps { clock, minute }
import ./walk { Walk }

pub type App {
  pub readonly seed: u64,
  // It's what she asked for, which the walk may have had to cut short.
  pub readonly late: Lateness,
  pub readonly walk: Walk,
  // It's none until she hands in her marks.
  pub readonly replay: Replay? = none,
  // It's none while it's closed.
  pub readonly notebook: Notebook? = none,
  pub is_guide_open: Bool = true,
  // What came of her last action, if there's anything to say.
  pub readonly notice: Text = "",
}
  // In every wood, she sets out as late as she first asked to, or as near to that as is fair.
  claim @walk.set_out == @walk.mystery.latest_fair_start(@late)
  claim every method { @late == old @late }

  // The night stays hidden until both marks are placed.
  claim @replay is none or (@walk.marks.has(:startled) and @walk.marks.has(:sleeping))

  // Until she goes on to the next wood, there's one night, and a walk that's handed in stays as it
  // was, marks and all.
  claim every method except [next_wood] {
    identical(@walk.mystery, old @walk.mystery)
      and if old @replay is not none { @replay is not none and identical(@walk, old @walk) }
  }

  // While the notebook is open, only her marks can change, and a replay waits.
  claim every method except [next_wood] {
    if old @notebook is not none {
      @walk.differs_only_in_marks(old @walk) and (old @replay is none or @replay == old @replay)
    }
  }

pub fn App.new(seed: u64, late: Lateness = 0) -> App {
  claim result.seed == seed and result.late == late

  // A wood has one night, however late she is.
  claim identical(result.walk.mystery, Frozen.of(Mystery.generate(seed)))

  walk = Walk(Mystery.generate(seed), late)
  asked = dawn + late * minute
  notice = if walk.set_out == asked {
    ""
  } else {
    "You set out at {clock(walk.set_out)}, since at {clock(asked)} the snow would hide a clue that you need."
  }

  App { seed, late, walk, notice }
}

fn App.is_on_the_walk(self) -> Bool { @replay is none and @notebook is none }

pub fn App.go(edit self, heading: Heading) {
  if not @is_on_the_walk() { return }
  @notice = if @walk.go(heading) { "" } else { obstacle(@walk, heading) }
}

pub fn App.kneel_or_stand(edit self) {
  if not @is_on_the_walk() { return }
  @walk.kneel_or_stand()
  @notice = ""
}

pub fn App.mark(edit self, question: Question) {
  // Nobody moves a mark after seeing the answer.
  claim if old @replay is not none { identical(self, old self) }

  // A mark goes where she stands, or in the notebook on any open ground that she has seen.
  claim if old @replay is none {
    if @notebook is not some(book) {
      @walk.marks.get(question) == @walk.at
    } else if (old @walk).has_seen_open_ground(book.cursor) {
      @walk.marks.get(question) == book.cursor
    } else {
      identical(@walk, old @walk)
    }
  }

  if @replay is not none { return }
  square = @notebook?.cursor else @walk.at
  if @notebook is not none and not @walk.has_seen_open_ground(square) {
    @notice = "Mark open ground that you have seen."
    return
  }

  @walk.mark(question, square)
  @notice = "Marked {question.text}."
  if @walk.unmarked() is none { @notice += " Press Enter when you're sure of both." }
}

pub fn App.hand_in(edit self) {
  claim (@replay is not none) == (@walk.marks.has(:startled) and @walk.marks.has(:sleeping))
  claim identical(@walk, old @walk)

  if @replay is not none { return }
  if @walk.unmarked() is some(question) {
    @notice = "First mark {question.text}."
  } else {
    (@replay, @notebook) = (Replay(), none)
  }
}

// Works the replay's controls, which can't touch the walk.
pub fn App.control_replay(edit self, control: fn(edit Replay, Mystery)) {
  if @notebook is not none { return }
  if edit @replay is some(playback) { control(edit playback, @walk.mystery) }
}

pub fn App.open_or_close_notebook(edit self) {
  claim @notebook == if old @notebook is none { Notebook { cursor: @walk.at } } else { none }
  claim identical(@walk, old @walk) and @replay == old @replay

  @notebook = if @notebook is none { Notebook { cursor: @walk.at } } else { none }
  @notice = ""
}

// Works the notebook's controls, which can't touch the walk or the replay.
pub fn App.control_notebook(edit self, control: fn(edit Notebook, Mystery)) {
  claim identical(@walk, old @walk) and @replay == old @replay

  if edit @notebook is some(book) { control(edit book, @walk.mystery) }
  @notice = ""
}

pub fn App.next_wood(edit self) {
  self = App(@seed +% 1, @late)
  @is_guide_open = false
}

fn obstacle(morning: Walk, heading: Heading) -> Text {
  square = morning.at.moved(heading) else return "The wood ends here."
  ground = morning.ground(square)
  if ground is :brambles {
    "The brambles are too thick to enter, or to see into."
  } else {
    "A {ground.name} is in the way."
  }
}
