// The plan as a grid. Each row has numbered choices, of which 0 is "nothing".
import ./plan { Plan, Slot }

pub type Row = sunlight | pass | equipment(Size)

// The rows for sunlight and passes come before the equipment.
const fixed_rows = 2

pub fn row_count(plan: Plan) -> Size { fixed_rows + plan.equipment.size }

pub fn row_at(position: Size) -> Row {
  match position {
    0 => :sunlight
    1 => :pass
    else => :equipment(position - fixed_rows)
  }
}

pub fn Row.title(self, plan: Plan) -> Text {
  match self {
    :sunlight => "Sunlight"
    :pass => "Ground pass"
    :equipment(at) => plan.equipment[at].name
  }
}

pub fn Row.choices(self, plan: Plan) -> List<Text> {
  match self {
    :sunlight => ["eclipse", "sun"]
    :pass => ["no pass", "pass"]
    :equipment(at) => plan.equipment[at].modes.map(mode => "{mode.name}")
  }
}

pub fn Row.choice_in(self, plan: Plan, slot: Size) -> Size {
  match self {
    :sunlight => if plan.slots[slot].is_sunlit { 1 } else { 0 }
    :pass => if plan.slots[slot].is_pass { 1 } else { 0 }
    :equipment(at) => plan.equipment[at].schedule[slot]
  }
}

pub fn Row.choose(self, edit plan: Plan, slot: Size, choice: Size) {
  match self {
    :sunlight => plan.set_slot(slot, Slot { ..plan.slots[slot], is_sunlit: choice == 1 })
    :pass => plan.set_slot(slot, Slot { ..plan.slots[slot], is_pass: choice == 1 })
    :equipment(at) => plan.change_equipment(
      at,
      (edit item) => item.set_mode_in(slot, choice),
    ) catch _ {
      panic("no name has changed")
    }
  }
}
