// Explains a shortage: how large it is, and what contributed to it.
import ./budget { Level, Outcome }
import ./equipment { Equipment }
import ./forecast { Forecast, data_moved, energy_used }
import ./plan { Plan }
import ./units { SlotSeconds, data_text, energy_text }

pub type Resource = power | memory

// `amount` is in millijoules or bytes, as it is in a Shortage.
pub data Contributor { name: Text, amount: Int }

// The contributors are counted from the start of the slot `since` to the end of `slot`.
pub data Shortage {
  resource: Resource,
  slot: Size,
  amount: Int,
  since: Size,
  contributors: List<Contributor>,
}

// Returns what falls short in this slot, which may be both power and memory.
pub fn shortages_in(plan: Plan, forecast: Forecast, slot: Size) -> List<Shortage> {
  require slot < plan.slots.size == forecast.outcomes.size
  claim result.is_empty() == not forecast.outcomes[slot].has_shortage()
  claim every shortage in result {
    every i in 1..shortage.contributors.size {
      shortage.contributors[i - 1].amount >= shortage.contributors[i].amount
    }
  }

  var found = List<Shortage>()
  for resource in Resource.all {
    amount = resource.shortfall(forecast.outcomes[slot])
    if amount == 0 { continue }
    since = last_fresh_start(forecast, resource, slot)
    contributors = largest_first(contributions(plan, forecast, resource, since, slot))
    found.push(Shortage { resource, slot, amount, since, contributors })
  }

  found
}

pub fn Resource.shortfall(self, outcome: Outcome) -> Int {
  match self {
    :power => outcome.energy_missing
    :memory => outcome.data_lost
  }
}

pub fn Resource.amount_text(self, amount: Int) -> Text {
  match self {
    :power => energy_text(amount)
    :memory => data_text(amount)
  }
}

fn Resource.is_all_available(self, level: Level, capacity: Level) -> Bool {
  match self {
    :power => level.charge == capacity.charge
    :memory => level.stored == 0
  }
}

// Returns the latest slot up to this one that began with a full battery, or an empty memory, or
// else the first slot. Using less before then would have made no difference.
fn last_fresh_start(forecast: Forecast, resource: Resource, slot: Size) -> Size {
  require slot < forecast.outcomes.size

  var since = slot
  while since > 0
      and not resource.is_all_available(forecast.level_before(since), forecast.capacity) {
    since -= 1
  }

  since
}

fn contributions(
  plan: Plan,
  forecast: Forecast,
  resource: Resource,
  first: Size,
  last: Size,
) -> List<Contributor> {
  var all = List<Contributor>()
  for item in plan.equipment {
    var amount = 0
    for slot in first..=last {
      amount += resource.taken_by(item.value, slot, plan.slot_seconds)
    }

    all.push(Contributor { name: item.name, amount })
  }

  if resource is :memory {
    all.push(Contributor { name: "data at start", amount: forecast.level_before(first).stored })
  }

  all
}

fn Resource.taken_by(self, item: Equipment, slot: Size, seconds: SlotSeconds) -> Int {
  match self {
    :power => energy_used(item, slot, seconds)
    :memory => if item.is_radio { 0 } else { data_moved(item, slot, seconds) }
  }
}

// Leaves out those that took nothing. Equals stay in the order of the grid.
fn largest_first(all: [Contributor]) -> List<Contributor> {
  claim every i in 1..result.size { result[i - 1].amount >= result[i].amount }
  claim is_permutation(result, all.filter(contributor => contributor.amount > 0))

  all.filter(contributor => contributor.amount > 0).sorted_by(contributor => -contributor.amount)
}
