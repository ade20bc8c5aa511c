// The dialog that lists the keys.
import extra/term_ui as ui
import extra/tui { Style }

const lines: [(Str, Str)] = [
  ("Arrows, h j k l", "move, as do Home, End, Page Up and Page Down"),
  ("0 to 9", "set the cell and move right. 0 is off"),
  ("Space", "give the cell its next choice"),
  ("[, ]", "show the orbit before, or the next"),
  ("g", "go to an orbit by its number"),
  ("f", "go to the first shortage, in whichever orbit"),
  ("z", "zoom out or in, if the orbit doesn't fit"),
  ("e", "enter equipment, and each mode's power and data rate"),
  ("o", "enter the slots, solar power, battery and memory"),
  ("s", "start the plan where it settles"),
  ("x", "export the mode changes as a timeline"),
  ("u, r", "undo, redo"),
  ("q", "quit. The plan is saved as it changes"),
  ("", ""),
  ("Charge, Memory", "how full each is at the end of the slot"),
  ("lost, ~", "sunlight that didn't fit in the battery"),
  ("FLAT, !", "a shortage: the battery ran out"),
  ("LOST, !", "a shortage: data didn't fit in the memory"),
]

pub fn show(edit is_open: Bool) {
  if not is_open { return }
  ui.dialog("help", "Keys (Esc closes this)", width: :fixed(74), () => {
    for (key, meaning) in lines {
      ui.row(() => {
        ui.label(key, style: Style { color: :cyan }, width: :fixed(17))
        ui.label(meaning)
      })
    }

    closing: [tui.Key] = [:escape, :enter, :char('?'), :char('q')]
    for key in closing {
      if ui.is_pressed(key) { is_open = false }
    }
  })
}
