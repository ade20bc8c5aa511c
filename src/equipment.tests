fn mode(take name: Name) -> Mode { Mode { name, watts: 1, kilobytes_per_second: 2 } }

// Has one slot in each of its four modes.
fn camera() -> Equipment {
  var item = Equipment.new("Camera", false, 4)
  names: List<Name> = ["standby", "photo", "video"]
  for index, name in names {
    item.add_mode(mode(name)) catch _ { panic("the names differ") }
    item.set_mode_in(index + 1, index + 1)
  }

  item
}

fn row(item: Equipment) -> Text { item.schedule.map(at => "{item.modes[at].name}").join(" ") }

test "removing a mode turns its slots off, and leaves the others" {
  var item = camera()
  item.remove_mode(2)
  expect row(item) == "off standby off video"
}

test "a mode can keep its name, but can't take another's" {
  var item = camera()
  item.replace_mode(1, Mode { ..mode("standby"), watts: 5 })
  expect item.mode_in(1).watts == 5
  expect item.replace_mode(1, mode("photo")) fails NameTaken { name: "photo" }
  expect item.add_mode(mode("off")) fails NameTaken { name: "off" }
}

test "added slots are off" {
  expect row(camera().resized(2).resized(3)) == "off standby off"
}

test "a name is one line of text" {
  expect Name.of("Kamera für Sterne") is not none
  expect Name.of(each("", " a", "a ", "a\nb", "a\tb", "a\x1b[2J")) is none
}
