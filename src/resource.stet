// The two things that a plan can run short of.
import ./budget { Level, Outcome }
import ./units { data_text, energy_text }

pub type Resource = power | memory

pub fn Resource.shortfall(self, outcome: Outcome) -> Int {
  match self {
    :power => outcome.energy_missing
    :memory => outcome.data_lost
  }
}

pub fn Resource.amount_text(self, amount: Int, room: Size? = none) -> Text {
  match self {
    :power => energy_text(amount, room)
    :memory => data_text(amount, room)
  }
}

pub fn Resource.is_all_available(self, level: Level, capacity: Level) -> Bool {
  match self {
    :power => level.charge == capacity.charge
    :memory => level.stored == 0
  }
}
