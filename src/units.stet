// The quantities that a user enters, and how the results are written out.
//
// The ranges are far above what a small satellite needs. They keep an orbit's totals, in
// millijoules and bytes, inside an Int. Totals over many orbits need an i128.

pub type Power = Decimal(3)
pub type Energy = Decimal(3)
pub type DataRate = Decimal(3)
pub type DataSize = Decimal(6)

pub type Watts = Power where 0 <= it <= 10_000
pub type WattHours = Energy where 0 <= it <= 1_000_000
pub type KilobytesPerSecond = DataRate where 0 <= it <= 1_000_000
pub type Megabytes = DataSize where 0 <= it <= 100_000_000
pub type SlotSeconds = Int where 1 <= it <= max_slot_seconds

pub const max_slot_seconds = 3600
pub const millijoules_per_milliwatt_hour = 3600

pub fn read_watts(text: Str) -> Watts? { Watts.of(try Power.read(text)) }
pub fn read_watt_hours(text: Str) -> WattHours? { WattHours.of(try Energy.read(text)) }
pub fn read_megabytes(text: Str) -> Megabytes? { Megabytes.of(try DataSize.read(text)) }

pub fn read_data_rate(text: Str) -> KilobytesPerSecond? {
  KilobytesPerSecond.of(try DataRate.read(text))
}

// Writes a number without the zeros after its point.
pub fn plain<D: Decimal>(number: D) -> Text { "{number.text().without_trailing_zeros()}" }

// Writes an amount in the largest unit that it reaches, to three places, or as many as fit in
// `room` columns.
fn scaled(amount: i128, units: [(Int, Str)], room: Size?) -> Text {
  require amount >= 0, not units.is_empty()

  (size, name) = units.first_where(unit => amount >= unit.0) else units[units.size - 1]
  for step in [1, 10, 100, 1000] {
    text = "{rounded(amount, size, step)} {name}"
    if text.size <= (room else text.size) { return text }
  }

  "###"
}

// Writes `amount / size` to the nearest `step` thousandths. An amount that's too small to show is
// never written as 0, since a shortage of nothing would make no sense.
fn rounded(amount: i128, size: Int, step: Int) -> Text {
  steps = amount.mul_div(1000 / step, size, :half_up) else panic("an amount fits in its own unit")
  if steps == 0 and amount > 0 { return "<{plain(Thousandths.units(step))}" }

  // Only the fraction is sure to fit in a Decimal.
  fraction = plain(Thousandths.units(Int(steps * step % 1000)))
  "{steps * step / 1000}{fraction.trim_prefix("0")}"
}

type Thousandths = Decimal(3)

pub fn energy_text(millijoules: i128, room: Size? = none) -> Text {
  scaled(millijoules, [(3_600_000, "Wh")], room)
}

pub fn data_text(bytes: i128, room: Size? = none) -> Text {
  scaled(bytes, [(1_000_000_000, "GB"), (1_000_000, "MB"), (1000, "kB"), (1, "B")], room)
}

// Returns the room for an amount in a place that's `width` wide. Amounts are only made to fit from
// 80 columns up, which is what the screen is laid out for.
pub fn figure_room(screen_columns: Size, width: Size) -> Size? {
  if screen_columns >= 80 { width } else { none }
}

// Writes the time since the start of the orbit, as h:mm:ss.
pub fn clock_text(seconds: Int) -> Text {
  "{seconds / 3600}:{(seconds / 60 % 60).zero_pad(2)}:{(seconds % 60).zero_pad(2)}"
}

// Returns `part` of `whole` on a scale from 0 to `top`. Only nothing gives 0, and only the whole
// gives `top`, so a gauge never looks empty or full when it isn't.
pub fn gauge(part: i128, whole: i128, top: Int) -> Int {
  require 0 <= part <= whole, top >= 2
  claim 0 <= result <= top
  claim (result == 0) == (part == 0)
  claim (result == top) == (part == whole and part > 0)

  if part == 0 { return 0 }
  if part == whole { return top }
  nearest = part.mul_div(top, whole, :half_up) else panic("a share is less than the whole")
  Int(nearest).clamp(1, top - 1)
}
