// The list of equipment and modes.
import ./plan { Plan }

// `item` is a position in the plan's equipment, and `at` is one in that equipment's modes.
pub type Entry = equipment(item: Size) | mode(item: Size, at: Size)

// Each piece of equipment is followed by its modes, apart from "off", which can't be changed.
pub fn entries(plan: Plan) -> List<Entry> {
  var all = List<Entry>()
  for position, item in plan.equipment {
    all.push(:equipment(position))
    for at in 1..item.modes.size { all.push(:mode(position, at)) }
  }

  all
}

pub fn Entry.owner(self) -> Size {
  match self {
    :equipment(item) | :mode(item, _) => item
  }
}

pub fn Entry.name(self, plan: Plan) -> Text {
  match self {
    :equipment(item) => plan.equipment[item].name
    :mode(item, at) => plan.equipment[item].modes[at].name
  }
}

pub fn Entry.remove(self, edit plan: Plan) {
  match self {
    :equipment(item) => plan.remove_equipment(item)
    :mode(item, at) => {
      plan.change_equipment(item, (edit owner) => owner.remove_mode(at)) catch _ {
        panic("no name has changed")
      }
    }
  }
}
