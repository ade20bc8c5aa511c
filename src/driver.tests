// Runs the view with no terminal.
import extra/term_ui as ui
import extra/tui { Frame }
import ./app { App }
import ./example { example_plan }
import ./plan { Plan }
import ./view

pub type Driver { pub app: App, pub session: ui.Session }

pub fn Driver.new(take plan: Plan = example_plan(), size: (Int, Int) = (80, 24)) -> Driver {
  Driver { app: App.new(plan), session: ui.Session.new(size) }
}

pub fn Driver.frame(edit self) -> Frame {
  edit app = @app
  @session.render((edit provider) => with ui.View = edit provider { _ = view.show(edit app, none) })
}

// Types the keys one by one, so an Esc is never part of Alt. Returns the text on the screen.
pub fn Driver.press(edit self, keys: Str) -> Text {
  @session.send_keys(keys, uses_alt: false)
  @frame().text()
}

// Returns the first line of the screen that starts with this text, with single spaces in it.
pub fn line_of(screen: Str, start: Str) -> Text {
  line =
    screen.lines().first_where(one => one.starts_with(start)) else panic("no {start}: {screen}")
  line.words().list().join(" ")
}
