import system { FakeDisk }
import ./equipment { Name }
import ./example { example_plan }
import ./samples { Sample }

test "the example's timeline" {
  expect to_csv(example_plan()).replace("\r\n", "\n") == """
    seconds,time,equipment,mode,watts,kilobytes_per_second
    0,0:00:00,Computer,run,0.4,0.05
    0,0:00:00,Camera,off,0,0
    0,0:00:00,Heater,off,0,0
    0,0:00:00,Radio,off,0,0
    720,0:12:00,Camera,standby,0.3,0
    1080,0:18:00,Camera,photo,1.5,4
    1800,0:30:00,Camera,standby,0.3,0
    2160,0:36:00,Camera,off,0,0
    2160,0:36:00,Radio,listen,0.2,0
    2520,0:42:00,Radio,send,4,4.8
    3240,0:54:00,Radio,off,0,0
    3960,1:06:00,Heater,low,0.8,0
    4680,1:18:00,Heater,high,2,0
    5400,1:30:00,Heater,low,0.8,0

    """
}

test "a name can't break a row, or run as a formula" {
  var plan = example_plan()
  plan.change_equipment(0, (edit item) => item.name = `=A1,"B"`)
  expect csv.rows(to_csv(plan), ',')[1] == ["0", "0:00:00", `'=A1,"B"`, "run", "0.4", "0.05"]
}

test "names stay distinct when one is marked as not a formula" {
  names: List<Name> = ["=A", "'=A", "-Z panel", "'-Z panel"]
  var plan = example_plan()
  for row, name in names { plan.change_equipment(row, (edit item) => item.name = name) }
  for row, line in csv.rows(to_csv(plan), ',')[1..5] {
    expect csv.unescape_formula(line[2]) == names[row]
  }
}

test "following the exported text gives the grid" (sample: Sample) {
  plan = sample.plan()
  lines = csv.rows(to_csv(plan), ',')
  var modes = Map<Text, Text>(), next = 1
  for slot in 0..plan.slots.size {
    while next < lines.size and lines[next][0] == "{slot * sample.seconds}" {
      expect modes.get(lines[next][2]) != lines[next][3]
      modes[lines[next][2]] = lines[next][3]
      next += 1
    }

    for item in plan.equipment { expect modes[item.name] == item.mode_in(slot).name }
  }

  expect next == lines.size
}

// Quotes, separators and the signs that start a formula all change how a row is written.
const name_pieces: [Str] = ["a", "é", "1", ",", ";", `"`, "'", "=", "-", "@", " x", "\u{feff}"]

fn odd_name(pieces: [u8]) -> Name? {
  Name.of(pieces.first_items(5).map(at => name_pieces[at % name_pieces.size]).join(""))
}

test "README.md's ways to get a name back are exact" (pieces: List<u8>) {
  name = each(odd_name(pieces), Name.of("Panels +X,-X"), Name.of("＋X;＝Y")) else return
  var plan = example_plan()
  plan.change_equipment(0, (edit item) => item.name = name)
  var cell = csv.rows(to_csv(plan), ',')[1][2]
  expect csv.unescape_formula(cell) == name

  signs = "-=+@－＝＋＠".char_list()
  if name.starts_with("'") or signs.any(sign => name.contains("'{sign}")) { return }
  for sign in signs { cell = cell.replace("'{sign}", "{sign}") }
  expect cell == name
}

test "an export replaces any earlier export" (sample: Sample, pieces: List<u8>)
    with Fs, Disk, FileInfo, FileControl = FakeDisk.new() {
  var earlier = sample.plan()
  if odd_name(pieces) is some(name) and not earlier.equipment.is_empty() {
    earlier.change_equipment(0, (edit item) => item.name = name)
  }

  export(earlier, "timeline.csv")
  export(example_plan(), "timeline.csv")
  expect Fs.files["timeline.csv"] == to_csv(example_plan()).bytes
}

table Addition | text: Str {
  cell         | ",measured"
  word         | " (check this)"
  line         | "\r\nAsk about the heater"
  totals       | "\r\nTotal,,,,7.5,12"
  remark       | "\r\n60,,Camera,too early?,,"
  open_quote   | "\r\n\"to do"
}

test "an export leaves a timeline alone, wherever something has been added to it" (
  sample: Sample,
  addition: Addition,
  place: u8,
) with Fs, Disk, FileInfo, FileControl = FakeDisk.new() {
  var lines = to_csv(sample.plan()).lines().map(line => "{line}")
  lines[place % lines.size].add(addition.text)
  annotated = "{lines.join("\r\n")}\r\n"
  Fs.files["timeline.csv"] = copy annotated.bytes
  expect export(example_plan(), "timeline.csv") fails NotATimeline {}
  expect Fs.files["timeline.csv"] == annotated.bytes
}
