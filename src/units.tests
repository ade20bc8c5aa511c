test "energy is written in watt-hours" {
  expect energy_text(0) == "0 Wh"
  expect energy_text(36_000_000) == "10 Wh"
  expect energy_text(4_500_000) == "1.25 Wh"
  expect energy_text(1) == "<0.001 Wh"
}

test "data is written in the largest unit that it reaches" {
  expect data_text(0) == "0 B"
  expect data_text(999) == "999 B"
  expect data_text(1000) == "1 kB"
  expect data_text(1_234_567) == "1.235 MB"
  expect data_text(20_000_000_000) == "20 GB"
}

test "an amount gives up as few decimals as it must" {
  expect [11, 10, 9, 8, 7, 6].map(room => energy_text(1_234_567 * 3600, room))
    == ["1234.567 Wh", "1234.57 Wh", "1234.6 Wh", "1235 Wh", "1235 Wh", "###"]
  expect data_text(3_599_999_999_997_000_000, 13) == "3600000000 GB"
}

test "it's rounded half up from the exact amount, in the same unit" {
  expect data_text(1_234_565_000_000, 10) == "1234.57 GB"
  expect data_text(1_234_564_999_999, 10) == "1234.56 GB"
  expect data_text(999_999, 9) == "1000 kB"
  expect energy_text(999_999_500 * 3600, 9) == "###"
}

test "any total can be written" (amount: Int) {
  if amount >= 0 {
    expect energy_text(amount).ends_with("Wh") and data_text(amount).ends_with("B")
  }
}

test "a total over many orbits keeps every digit" {
  huge = i128(1_000_000_000_000_000) * 1_000_000_000_000_000
  expect energy_text(36 * huge + 180_000) == "1{"0".repeat(25)}.05 Wh"
  expect data_text(huge - 1_000_000) == "{"9".repeat(21)}.999 GB"
  expect gauge(huge, 3 * huge, 100) == 33
}

expect clock_text(0) == "0:00:00"
expect clock_text(5767) == "1:36:07"

test "a gauge only looks empty or full when it is" {
  expect [0, 1, 500, 999, 1000].map(part => gauge(part, 1000, 100)) == [0, 1, 50, 99, 100]
  expect gauge(0, 0, 100) == 0
}
