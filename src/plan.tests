import ./example { example_plan }
import ./samples { Sample }

test "resizing keeps the slots that remain, in every row" {
  var cubesat = example_plan()
  cubesat.resize(4)
  cubesat.resize(5)
  expect cubesat.slots.map(slot => slot.is_sunlit) == [true, true, true, true, false]
  expect cubesat.equipment[1].schedule == [0, 0, 1, 2, 0]
}

test "two pieces of equipment can't share a name" {
  var cubesat = example_plan()
  expect cubesat.add_equipment(Equipment.new("Radio", true, 16)) fails NameTaken { name: "Radio" }
  expect cubesat.change_equipment(0, (edit item) => item.name = "Radio") fails NameTaken { .. }
  expect cubesat == example_plan()
}

test "there's room for a hundred pieces of equipment" {
  var cubesat = example_plan()
  for number in 5..=100 {
    cubesat.add_equipment(Equipment.new("Sensor {number}", false, 16))
  }

  expect cubesat.add_equipment(Equipment.new("One more", false, 16)) fails TooMuchEquipment {}
}

test "a plan reads back from JSON" {
  expect json.decode_saved<Plan>(json.encode(example_plan())) == example_plan()
}

test "a drawn plan reads back from JSON" (sample: Sample) {
  expect json.decode_saved<Plan>(json.encode(sample.plan())) == sample.plan()
}

test "JSON that breaks one of a plan's rules is refused" {
  cases: List<(Str, Str)> = [
    (`"slot_seconds":360`, `"slot_seconds":0`),
    (`"start_watt_hours":3.000`, `"start_watt_hours":5.001`),
    (`"start_megabytes":0.500000`, `"start_megabytes":4.000001`),
    (`"watts":0.400`, `"watts":-0.4`),
    (`"watts":0.400`, `"watts":0.4001`),
    (`"name":"off","watts":0.000`, `"name":"off","watts":1`),
    (`"name":"Heater"`, `"name":"Camera"`),
    (`"name":"high"`, `"name":"low"`),
    (`[0,0,1,2,2,`, `[0,0,1,2,3,`),
    (`[0,0,1,2,2,`, `[0,0,1,2,`),
    (`"is_pass"`, `"is_past"`),
  ]
  (good, bad) = cases[each(0..cases.size)]
  saved = json.encode(example_plan())
  expect saved.contains(good)
  expect json.decode_saved<Plan>(saved.replace(good, bad)) fails json.Error { .. }
}

test "names that differ only in case are two names" {
  var cubesat = example_plan()
  cubesat.add_equipment(Equipment.new("camera", false, 16))
  expect cubesat.equipment[1].name == "Camera" and cubesat.equipment[4].name == "camera"
}
