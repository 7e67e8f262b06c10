// What the screen shows, and what each key does.
import extra/term_ui as ui
import extra/tui { Key, Style }
import ./app { App }
import ./grid { Heading }
import ./map
import ./notebook
import ./steps { Time, hour, minute }

const move_keys: List<(Key, Heading)> = [
  (:up, :north),
  (:down, :south),
  (:left, :west),
  (:right, :east),
  (:char('k'), :north),
  (:char('j'), :south),
  (:char('h'), :west),
  (:char('l'), :east),
  (:char('y'), :north_west),
  (:char('u'), :north_east),
  (:char('b'), :south_west),
  (:char('n'), :south_east),
]

const panel_columns = 28

const bold = Style { bold: true }
const dim = Style { dim: true }

// This runs again after every key or timer, so it changes the state only inside a handler.
pub fn show(edit app: App) {
  walk_screen(edit app)
  if ui.is_pressed(:char('q')) { ui.quit() }
}

fn walk_screen(edit app: App) {
  title_bar(app.seed, if app.walk.is_kneeling { "kneeling" } else { "walking" }, app.walk.now)
  ui.row(height: :fill, () => {
    ui.canvas(
      (edit frame) => map.draw(edit frame, app.walk.at, square => map.known_tile(app.walk, square))
    )
    ui.column(width: :fixed(panel_columns), padding: (1, 0), () => notebook.show(app.walk))
  })

  ui.label(app.notice, style: bold)
  ui.label(
    "arrows move  space {if app.walk.is_kneeling { "stand" } else { "kneel" }}  q quit",
    style: dim,
  )

  for (key, heading) in move_keys {
    if ui.is_pressed(key) { app.go(heading) }
  }

  if ui.is_pressed(:char(' ')) { app.kneel_or_stand() }
}

fn title_bar(seed: u64, activity: Str, now: Time) {
  ui.row(gap: 2, () => {
    ui.label("Reading the Snow", style: bold)
    ui.label("wood {seed}", style: dim)
    ui.spacer()
    ui.label("{activity}  {clock(now)}")
  })
}

fn clock(time: Time) -> Text { "{time / hour % 24}:{(time % hour / minute).zero_pad(2)}" }

expect clock(7 * hour + 5 * minute + 59) == "7:05"
