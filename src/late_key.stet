// A terminal sends a key such as Home as Esc and then "[1~". If a poor connection delays a part of
// that, term_ui takes the rest for typing. It doesn't report every first part to the view, so this
// module watches the bytes themselves.
import screen_io { ScreenIo }
import extra/term_ui as ui
import extra/tui { Event }

const time_to_arrive = 500ms

// Bytes that came in time can take this much longer to read, once any save is out of the way.
const time_to_read = 50ms

// How much has come of a key that may not be whole yet. `opened` is after its "[".
type Progress = nothing | escape | opened

pub type LateKey {
  progress: Progress = :nothing,
  deadline: MonotonicTime,
  late: List<u8> = [],  // what came of it after the read that had its Esc
}

pub shared port Input = LateKey { note_read, takes }

pub fn LateKey.new() -> LateKey { LateKey { deadline: Clock.monotonic() } }

fn LateKey.note_read(edit self, bytes: [u8], began: MonotonicTime, ended: MonotonicTime) {
  if ended > max(@deadline, began) + time_to_read { @progress = :nothing }

  // By now term_ui has reported all that it's going to, unless that could be the start of a paste.
  if @progress is :nothing and not "[200".starts_with(@late) { @late.clear() }

  var is_late = true
  for byte in bytes {
    if not @continues_with(byte) { is_late = false }
    if is_late { @late.push(byte) }
    if @progress is :escape { @deadline = ended + time_to_arrive }
  }
}

// Returns true if the byte is part of the key before it. Some terminals send "O" in place of "[".
fn LateKey.continues_with(edit self, byte: u8) -> Bool {
  (progress, is_part): (Progress, Bool) = match (@progress, byte) {
    (_, '\x1b') => (:escape, false)
    (:escape, '[' | 'O') | (:opened, '0'..='9' | ';') => (:opened, true)
    (:opened, _) => (:nothing, true)
    else => (:nothing, false)
  }

  @progress = progress
  is_part
}

// Returns true if the event is only a late byte. Any before it went with the key's first part, and
// any other event means that the key is over.
fn LateKey.takes(edit self, event: Event) -> Bool {
  if typed_byte(event) is some(byte) and @late.find(byte) is some(at) {
    @late.remove_range(0, at + 1)
    return true
  }

  @late.clear()
  false
}

fn typed_byte(event: Event) -> u8? {
  match event {
    :key(:char(char), :plain) => "{char}"[0]
    :key(:enter, :plain) => '\r'
    :key(:tab, :plain) => '\t'
    :key(:backspace, :plain) => '\x7f'
    else => none
  }
}

// Provide this and `Input` around `ui.run`, for `intercept` to work in its view.
pub data Watcher {}

pub Watcher is ScreenIo {
  forward size, palette, is_full_screen, hold, release, draw, write, wait_for_resize, suspend

  fn read(self, max_bytes: Size) -> ScreenIo.read {
    began = Clock.monotonic()
    answer = ScreenIo.read(max_bytes)
    Input.note_read(if answer is :bytes(bytes) { bytes } else { [] }, began, Clock.monotonic())
    answer
  }
}

// Drops a late part, so that its key does at most what Esc does. Call it before any other handler.
pub fn intercept() { ui.intercept_keys(event => Input.takes(event)) }
