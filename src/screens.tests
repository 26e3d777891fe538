// Drives the whole screen with no terminal, for the tests of each view.
import extra/term_ui as ui
import extra/tui
import ./app { App }
import ./plans { Place, Plan }
import ./schedules { Schedule }
import ./view

pub const up = "\x1b[A"
pub const down = "\x1b[B"
pub const right = "\x1b[C"
pub const left = "\x1b[D"
pub const shift_up = "\x1b[1;2A"
pub const shift_down = "\x1b[1;2B"
pub const shift_right = "\x1b[1;2C"
pub const shift_left = "\x1b[1;2D"
pub const page_down = "\x1b[6~"
pub const delete = "\x1b[3~"
pub const escape = "\x1b"
pub const clear_field = "\x15"

pub type Screen { pub app: App, pub session: ui.Session }

pub fn Screen.new(plan: Plan, size: (Int, Int) = (80, 24)) -> Screen {
  Screen { app: App.new(Schedule.of(plan)), session: ui.Session.new(size) }
}

pub fn Screen.frame(edit self) -> tui.Frame {
  @session.render((edit provider) => with ui.View = edit provider { view.show(edit @app) })
}

// Returns the text on the screen after these keys.
pub fn Screen.press(edit self, keys: Str) -> Text {
  @session.send_keys(keys, uses_alt: false)
  @frame().text()
}

pub fn Screen.go_to(edit self, place: Place) -> Text {
  across = place.room - @app.cursor.room
  _ = @press((if across < 0 { "h" } else { "l" }).repeat(across.abs()))
  along = place.step - @app.cursor.step
  @press((if along < 0 { "k" } else { "j" }).repeat(along.abs()))
}

// Returns the screen just before Enter would tie these two jobs.
pub fn Screen.choose_tie(edit self, one: Place, other: Place) -> Text {
  _ = @go_to(one)
  _ = @press("t")
  @go_to(other)
}

pub fn Screen.highlighted(edit self) -> Text { ui.highlighted_text(@frame()) }

pub fn Screen.plan(self) -> Plan { @app.schedule.plan }

// The rows in the box about broken bookings, without the line on how to answer. On 80 columns,
// the lanes show in the three on either side of it.
pub fn broken_rows(shown: Str) -> List<Text> {
  box = shown.cut_text("This change would break").1 else return []
  box.cut_text("Enter makes it").0
    .cut_last('\n').0
    .lines()[1..]
    .map(line => flowed(line.char_list().first_items(76)[3..].map(letter => "{letter}").join("")))
    .filter(row => not row.is_empty())
}

// The screen's words with one space between them, wherever its rows happened to break.
pub fn flowed(shown: Str) -> Text { shown.words().list().join(" ") }
