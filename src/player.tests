// Plays the game with no terminal, for the tests of the screens.
import extra/term_ui as ui
import extra/tui { Frame, Run }
import ./app { App }
import ./grid { Square }
import ./mystery { Lateness }
import ./questions { Question }
import ./routes { route }
import ./screen_parts { map_columns, map_rows, top_row }
import ./steps { Time, minute }
import ./view

// The replay plays a minute of the night in this long.
const tick = 160ms

// In wood 42, this takes her to (38, 8), where she kneels and opens the notebook.
pub const to_the_crossing = "l".repeat(4) + "u".repeat(11) + "l" + "u".repeat(10) + " o"

pub data Player { app: App, session: ui.Session }

// Starts a game, which opens at the guide.
pub fn Player.at_guide(seed: u64, size: (Int, Int) = (80, 24), late: Lateness = 0) -> Player {
  Player { app: App(seed, late), session: ui.Session.new(size) }
}

// Starts a game, and closes the guide.
pub fn Player.new(seed: u64, size: (Int, Int) = (80, 24), late: Lateness = 0) -> Player {
  var player = Player.at_guide(seed, size, late)
  expect player.press("").contains("Last night a fox")
  _ = player.press("\r")
  player
}

// Types these keys, and returns the text on the screen.
pub fn Player.press(edit self, keys: Str) -> Text {
  @session.send_keys(keys)
  @frame().text()
}

pub fn Player.frame(edit self) -> Frame {
  @session.render((edit provider) => with ui.View = edit provider { view.show(edit @app) })
}

// Lets real time pass, and returns the text on the screen.
pub fn Player.wait(edit self, ticks: Int) -> Text {
  for _ in 0..ticks {
    @session.advance(tick)
    _ = @press("")
  }

  @press("")
}

// Kneels and stands, which takes her half a minute each time.
pub fn Player.dawdle(edit self, until: Time) {
  while @app.walk.now < until or @app.walk.is_kneeling { @app.kneel_or_stand() }
}

pub fn Player.go_to(edit self, target: Square) {
  for heading in route(@app.walk.snow().wood, @app.walk.at, target) {
    _ = @press(["k", "u", "l", "n", "j", "b", "h", "y"][Int(heading)])
    expect @app.notice == ""
  }

  expect @app.walk.at == target
}

// Marks an open square that's exactly this many moves from the answer.
pub fn Player.mark_off_by(edit self, question: Question, squares: Int) {
  place = @app.walk.mystery.event(question).place
  @go_to(
    grid.all_squares().first_where(square => {
      max((square.x - place.x).abs(), (square.y - place.y).abs()) == squares
        and @app.walk.ground(square).is_walkable
    }) else panic("none")
  )

  _ = @press(if question is :startled { "s" } else { "z" })
}

pub fn Player.cursor(self) -> (Int, Int) {
  book = @app.notebook else panic("the notebook is closed")
  (book.cursor.x, book.cursor.y)
}

// Returns the characters of a square and their style, as an 80 by 24 screen has them. Its map keeps
// the cursor, or else her, as near the middle as it can.
pub fn Player.drawn(edit self, x: Int, y: Int) -> Run {
  focus = @app.notebook?.cursor else @app.walk.at
  (across, down) = (map_columns / 2, map_rows)
  left = (focus.x - across / 2).clamp(0, grid.width - across)
  top = (focus.y - down / 2).clamp(0, grid.height - down)
  (column, row) = (2 * (x - left), top_row + y - top)
  cells = @frame().runs()[row].flat_map(run => run.text.char_list().map(char => (char, run.style)))
  Run { text: "{cells[column].0}{cells[column + 1].0}", style: cells[column].1 }
}

pub fn Player.sees(edit self, x: Int, y: Int) -> Text { @drawn(x, y).text }

// Returns how many more seconds the top print under her can be read for.
pub fn Player.seconds_left(self) -> Int {
  top = @app.walk.prints_here().last() else panic("she stands on none")
  top.time + 210 * minute - @app.walk.now
}
