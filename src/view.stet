// What the screen shows, and what each key does.
import extra/term_ui as ui
import extra/tui { Frame, Key }
import ./app { App }
import ./grid { Heading }
import ./guide
import ./map
import ./night
import ./notebook { Notebook }
import ./notebook_map
import ./palette { bold, dim }
import ./questions { Question }
import ./replay { Replay }
import ./replay_map
import ./scene { Scene }
import ./sidebar
import ./steps { Species, Time, clock, minute }
import ./verdicts
import ./walk_map

const move_keys: List<(Key, Heading)> = [
  (:up, :north),
  (:down, :south),
  (:left, :west),
  (:right, :east),
  (:char('k'), :north),
  (:char('j'), :south),
  (:char('h'), :west),
  (:char('l'), :east),
  (:char('y'), :north_west),
  (:char('u'), :north_east),
  (:char('b'), :south_west),
  (:char('n'), :south_east),
]

const panel_columns = 28

// How long a minute of the night takes in the replay, and how far one key winds it.
const replay_tick = 160ms
const wind_time = 3 * minute

// Flakes drift down the screen all the time, but only her own actions move the clock.
const flake_beat = 450ms

table key_for(question: Question) -> Key {
  :startled => :char('s')
  :sleeping => :char('z')
}

fn pressed_question() -> Question? {
  Question.all.first_where(question => ui.is_pressed(key_for(question)))
}

fn pressed_move() -> Heading? {
  (_, heading) = try move_keys.first_where(((key, _)) => ui.is_pressed(key))
  heading
}

table page_name(page: Species) -> Str {
  :fox  => "the fox's page"
  :hare => "the hares' page"
  :deer => "the deer's page"
}

// This runs again after every key or timer, so it changes the state only inside a handler.
pub fn show(edit app: App) {
  if app.is_guide_open {
    guide_screen(edit app)
  } else if app.notebook is some(book) {
    notebook_screen(app, book)
    notebook_keys(edit app)
  } else if app.replay is some(playback) {
    replay_screen(app, playback)
    replay_keys(edit app)
  } else {
    walk_screen(app)
    walk_keys(edit app)
  }

  if ui.is_pressed(:char('?')) { app.is_guide_open = not app.is_guide_open }
  if ui.is_pressed(:char('q')) { ui.quit() }
}

fn guide_screen(edit app: App) {
  guide.show()
  ui.label(" enter go to the wood  ? this guide  q quit", style: dim)
  for key in [Key.enter, Key.escape, Key.char(' ')] {
    if ui.is_pressed(key) { app.is_guide_open = false }
  }
}

fn walk_screen(app: App) {
  morning = app.walk
  _ = ui.every("flakes", flake_beat)
  beat = ui.elapsed().ms() / flake_beat.ms()
  title_bar(app.seed, if morning.is_kneeling { "kneeling" } else { "walking" }, morning.now)
  map_and_panel(
    (edit frame) => map.draw(edit frame, morning.at, square => {
      walk_map.with_flake(walk_map.known_tile(morning, square), square, beat)
    }),
    () => sidebar.show(morning),
  )

  ui.label(app.notice, style: bold)
  posture = if morning.is_kneeling { "stand" } else { "kneel" }
  ui.label(
    "arrows move  space {posture}  s z mark  o notebook  enter replay  ? guide  q quit",
    style: dim,
  )
}

fn walk_keys(edit app: App) {
  if pressed_move() is some(heading) { app.go(heading) }
  if ui.is_pressed(:char(' ')) { app.kneel_or_stand() }
  if ui.is_pressed(:char('o')) { app.open_or_close_notebook() }
  marking_keys(edit app)
}

fn marking_keys(edit app: App) {
  if pressed_question() is some(question) { app.mark(question) }
  if ui.is_pressed(:enter) { app.hand_in() }
}

fn notebook_screen(app: App, book: Notebook) {
  morning = app.walk
  is_handed_in = app.replay is not none
  title_bar(app.seed, "notebook, {page_name(book.page)}", morning.now)
  map_and_panel(
    (edit frame) => map.draw(
      edit frame,
      book.cursor,
      square => notebook_map.notebook_tile(morning, book, square),
    ),
    () => sidebar.show_note(morning, book.cursor, is_handed_in),
  )

  ui.label(app.notice, style: bold)
  actions = if is_handed_in { "s z jump to answer" } else { "s z mark  enter replay" }
  ui.label("arrows move  p page  {actions}  o close  ? guide  q quit", style: dim)
}

fn notebook_keys(edit app: App) {
  if pressed_move() is some(heading) { app.control_notebook((edit book, _) => book.move(heading)) }

  if app.replay is none { marking_keys(edit app) } else { answer_keys(edit app) }
  if ui.is_pressed(:char('p')) { app.control_notebook((edit book, _) => book.turn_page()) }
  if ui.is_pressed(:char('o')) { app.open_or_close_notebook() }
}

fn answer_keys(edit app: App) {
  if pressed_question() is some(question) {
    app.control_notebook((edit book, solved) => book.cursor = solved.event(question).place)
  }
}

fn replay_screen(app: App, playback: Replay) {
  morning = app.walk
  scene = Scene(morning, playback)
  title_bar(
    app.seed,
    if playback.is_paused { "the night, paused" } else { "the night" },
    playback.now,
  )
  map_and_panel(
    (edit frame) => map.draw(
      edit frame,
      scene.focus(morning),
      square => replay_map.true_tile(morning, scene, square),
    ),
    () => verdicts.show(morning, playback),
  )

  caption = if playback.latest_event(morning.mystery.night) is some(event) {
    "{clock(event.time)}  {event.happening.caption}"
  } else {
    "The fox comes into the wood."
  }

  ui.label(caption, style: bold)
  action = if playback.is_playing() { "pause" } else { "play" }
  ui.label(
    "space {action}  ←→ wind  s z answers  enter skip  o notebook  n next wood  q quit",
    style: dim,
  )
}

fn replay_keys(edit app: App) {
  if app.replay is some(shown) and shown.is_playing() and ui.every("replay", replay_tick) {
    app.control_replay((edit playback, solved) => playback.tick(solved.night))
  }

  if pressed_question() is some(question) {
    app.control_replay((edit playback, solved) => playback.stop_at(solved.event(question)))
  }

  if ui.is_pressed(:char(' ')) {
    app.control_replay((edit playback, _) => playback.play_or_pause())
  }

  if ui.is_pressed(:left) {
    app.control_replay((edit playback, _) => playback.seek(playback.now - wind_time))
  }

  if ui.is_pressed(:right) {
    app.control_replay((edit playback, _) => playback.seek(playback.now + wind_time))
  }

  if ui.is_pressed(:enter) {
    app.control_replay((edit playback, _) => playback.seek(night.dawn))
  }

  if ui.is_pressed(:char('o')) { app.open_or_close_notebook() }
  if ui.is_pressed(:char('n')) { app.next_wood() }
}

fn title_bar(seed: u64, activity: Str, now: Time) {
  ui.row(gap: 2, () => {
    ui.label("Reading the Snow", style: bold)
    ui.label("wood {seed}", style: dim)
    ui.spacer()
    ui.label("{activity}  {clock(now)}")
  })
}

fn map_and_panel(draw_map: fn(edit Frame), panel: fn()) {
  ui.row(height: :fill, () => {
    ui.canvas(draw_map)
    ui.column(width: :fixed(panel_columns), padding: (1, 0), panel)
  })
}
