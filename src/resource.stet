// The two things that a plan can run short of.
import ./budget { Amount, Flow, Level, Outcome }
import ./units { data_text, energy_text }

pub type Resource = power | memory

pub fn Resource.held(self, level: Level) -> Amount {
  match self {
    :power => level.charge
    :memory => level.stored
  }
}

// Returns the charge, or the free memory. Seen this way the two follow the same rules: more is
// better, and a shortage is needing more than there is.
pub fn Resource.spare(self, level: Level, capacity: Level) -> Int {
  match self {
    :power => level.charge
    :memory => capacity.stored - level.stored
  }
}

// Returns what a slot adds to what's spare, if that neither runs out nor reaches the capacity.
pub fn Resource.gain(self, flow: Flow) -> Int {
  match self {
    :power => flow.harvested - flow.used
    :memory => flow.downlink - flow.recorded
  }
}

pub fn Resource.shortfall(self, outcome: Outcome) -> Int {
  match self {
    :power => outcome.energy_missing
    :memory => outcome.data_lost
  }
}

pub fn Resource.amount_text(self, amount: i128, room: Size? = none) -> Text {
  match self {
    :power => energy_text(amount, room)
    :memory => data_text(amount, room)
  }
}

pub fn level_text(level: Level) -> Text {
  "{energy_text(level.charge)} and {data_text(level.stored)}"
}

pub fn Resource.is_all_available(self, level: Level, capacity: Level) -> Bool {
  match self {
    :power => level.charge == capacity.charge
    :memory => level.stored == 0
  }
}
