test "energy is written in watt-hours" {
  expect energy_text(0) == "0 Wh"
  expect energy_text(36_000_000) == "10 Wh"
  expect energy_text(4_500_000) == "1.25 Wh"
  expect energy_text(1) == "<0.001 Wh"
}

test "data is written in the largest unit that it reaches" {
  expect data_text(0) == "0 B"
  expect data_text(999) == "999 B"
  expect data_text(1000) == "1 kB"
  expect data_text(1_234_567) == "1.235 MB"
  expect data_text(20_000_000_000) == "20 GB"
}

test "any total can be written" (amount: Int) {
  if amount >= 0 {
    expect energy_text(amount).ends_with("Wh") and data_text(amount).ends_with("B")
  }
}

expect clock_text(0) == "0:00:00"
expect clock_text(5767) == "1:36:07"

test "a gauge only looks empty or full when it is" {
  expect [0, 1, 500, 999, 1000].map(part => gauge(part, 1000, 100)) == [0, 1, 50, 99, 100]
  expect gauge(0, 0, 100) == 0
}
