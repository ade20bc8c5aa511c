// The plan as a grid. Each row has numbered choices, of which 0 is "nothing".
import ./plan { Plan, Slot }

pub type Row = sunlight | pass | equipment(Size)

// The rows for sunlight and passes come before the equipment.
const fixed_rows = 2

pub fn row_count(plan: Plan) -> Size { fixed_rows + plan.equipment.size }

pub fn row_at(position: Size) -> Row {
  match position {
    0 => :sunlight
    1 => :pass
    else => :equipment(position - fixed_rows)
  }
}

pub fn Row.title(self, plan: Plan) -> Text {
  match self {
    :sunlight => "Sunlight"
    :pass => "Ground pass"
    :equipment(at) => plan.equipment[at].name
  }
}

pub spec fn Row.choice_count(self, plan: Plan) -> Int {
  if self is :equipment(at) and at < plan.equipment.size {
    plan.equipment[at].modes.size
  } else {
    2
  }
}

pub fn Row.choices(self, plan: Plan) -> List<Text> {
  claim result.size == @choice_count(plan)

  match self {
    :sunlight => ["eclipse", "sun"]
    :pass => ["no pass", "pass"]
    :equipment(at) => plan.equipment[at].modes.map(mode => "{mode.name}")
  }
}

pub fn Row.choice_in(self, plan: Plan, slot: Size) -> Size {
  match self {
    :sunlight => if plan.slots[slot].is_sunlit { 1 } else { 0 }
    :pass => if plan.slots[slot].is_pass { 1 } else { 0 }
    :equipment(at) => plan.equipment[at].schedule[slot]
  }
}

// This row's cell in this slot has the choice, and all the rest of the plan is as it was.
pub spec fn Row.was_set(self, before: Plan, after: Plan, slot: Int, choice: Int) -> Bool {
  after.has_settings_of(before)
    and after.slots.size == before.slots.size
    and after.equipment.size == before.equipment.size
    and (every at, was in before.slots {
      after.slots[at].is_sunlit
          == (if self is :sunlight and at == slot { choice == 1 } else { was.is_sunlit })
        and after.slots[at].is_pass
          == (if self is :pass and at == slot { choice == 1 } else { was.is_pass })
    })
    and every row, item in before.equipment {
      after.equipment[row].value.is_like(item.value) and every at, was in item.schedule {
        after.equipment[row].schedule[at]
          == if self == :equipment(row) and at == slot { choice } else { was }
      }
    }
}

pub fn Row.choose(self, edit plan: Plan, slot: Size, choice: Size) {
  claim @was_set(old plan, plan, slot, choice)

  match self {
    :sunlight => plan.set_slot(slot, Slot { ..plan.slots[slot], is_sunlit: choice == 1 })
    :pass => plan.set_slot(slot, Slot { ..plan.slots[slot], is_pass: choice == 1 })
    :equipment(at) => plan.change_equipment(
      at,
      (edit item) => item.set_mode_in(slot, choice),
    ) catch _ {
      panic("no name has changed")
    }
  }
}
