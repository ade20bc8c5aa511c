// The list of equipment and modes.
import ./plan { Plan }

// `item` is a position in the plan's equipment, and `at` is one in that equipment's modes.
pub type Entry = equipment(item: Size) | mode(item: Size, at: Size)

// Each piece of equipment is followed by its modes, apart from "off", which can't be changed.
pub fn entries(plan: Plan) -> List<Entry> {
  var all = List<Entry>()
  for position, item in plan.equipment {
    all.push(:equipment(position))
    for at in 1..item.modes.size { all.push(:mode(position, at)) }
  }

  all
}

pub fn Entry.owner(self) -> Size {
  match self {
    :equipment(item) | :mode(item, _) => item
  }
}

pub fn Entry.name(self, plan: Plan) -> Text {
  match self {
    :equipment(item) => plan.equipment[item].name
    :mode(item, at) => plan.equipment[item].modes[at].name
  }
}

// This entry is gone, a mode's slots are off, and all the rest of the plan is as it was.
pub spec fn Entry.was_removed(self, before: Plan, after: Plan) -> Bool {
  @owner() < before.equipment.size
    and after.has_settings_of(before)
    and after.slots == before.slots
    and match self {
      :equipment(item) => after.equipment == before.equipment.without(item)
      :mode(item, at) => after.equipment.size == before.equipment.size
        and after.equipment.without(item) == before.equipment.without(item)
        and after.equipment[item].value.is_without_mode(before.equipment[item].value, at)
    }
}

pub fn Entry.remove(self, edit plan: Plan) {
  claim @was_removed(old plan, plan)

  match self {
    :equipment(item) => plan.remove_equipment(item)
    :mode(item, at) => {
      plan.change_equipment(item, (edit owner) => owner.remove_mode(at)) catch _ {
        panic("no name has changed")
      }
    }
  }
}
