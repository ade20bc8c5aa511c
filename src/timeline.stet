// The mode changes of a plan, in the order that they happen.
import csv
import ./plan { Plan }
import ./regular_file
import ./units { clock_text, plain, read_data_rate, read_watts }

// At the start of this slot, the equipment in this row goes into this mode.
pub data Change { slot: Size, row: Size, mode: Size }

spec fn comes_before(first: Change, second: Change) -> Bool {
  first.slot < second.slot or (first.slot == second.slot and first.row < second.row)
}

spec fn is_change(plan: Plan, slot: Int, row: Int) -> Bool {
  0 <= slot < plan.slots.size
    and 0 <= row < plan.equipment.size
    and (slot == 0 or plan.equipment[row].schedule[slot] != plan.equipment[row].schedule[slot - 1])
}

// The first slot sets the mode of everything, so that the timeline can start from any state.
pub fn changes(plan: Plan) -> List<Change> {
  claim every change in result {
    is_change(plan, change.slot, change.row)
      and change.mode == plan.equipment[change.row].schedule[change.slot]
  }

  claim every slot in 0..plan.slots.size {
    every row in 0..plan.equipment.size {
      if is_change(plan, slot, row) {
        result.any(change => change.slot == slot and change.row == row)
      }
    }
  }

  claim every i in 1..result.size { comes_before(result[i - 1], result[i]) }

  var found = List<Change>()
  for slot in 0..plan.slots.size {
    for row, item in plan.equipment {
      mode = item.schedule[slot]
      if slot == 0 or mode != item.schedule[slot - 1] { found.push(Change { slot, row, mode }) }
    }
  }

  found
}

const columns: List<Text> = [
  "seconds", "time", "equipment", "mode", "watts", "kilobytes_per_second",
]

fn to_csv(plan: Plan) -> Text {
  var out = csv.Writer.for_people(',')
  out.write_row(columns)
  for change in changes(plan) {
    seconds = plan.start_of(change.slot)
    item = plan.equipment[change.row]
    mode = item.modes[change.mode]
    out.write_row([
      "{seconds}",
      clock_text(seconds),
      item.name,
      mode.name,
      plain(mode.watts),
      plain(mode.kilobytes_per_second),
    ])
  }

  out.take_text()
}

// Returns true if it's empty, or has our heading and then nothing but mode changes.
fn is_only_a_timeline(bytes: [u8]) -> Bool {
  text = bytes.utf8() else return false
  var reader = csv.reader(text, ',')
  {
    if reader.next() and reader.row != columns { return false }
    while reader.next() {
      [seconds, _, _, _, watts, rate] = reader.row else return false
      if seconds.to_u64() is none or read_watts(watts) is none or read_data_rate(rate) is none {
        return false
      }
    }
  } catch _ {
    return false
  }

  true
}

pub data NotATimeline {}

// Replaces an earlier timeline but no other file, so a slip in the path can't destroy the plan.
pub fn export(plan: Plan, path: Path) {
  existing = regular_file.snapshot(path)
  if existing.bytes is some(bytes) and not is_only_a_timeline(bytes) { fail NotATimeline {} }
  regular_file.replace_if_unchanged(existing, path, to_csv(plan))
}
