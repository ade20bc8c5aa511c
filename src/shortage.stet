// Explains a shortage: how large it is, and what contributed to it.
part proofs/shortage

import ./equipment { Equipment }
import ./forecast { Forecast, bytes_per_second, data_moved, energy_used, milliwatts }
import ./plan { Plan }
import ./resource { Resource }
import ./units { SlotSeconds }

// `amount` is in millijoules or bytes, as it is in a Shortage.
pub data Contributor { name: Text, amount: Int }

// The contributors are counted from the start of the slot `since` to the end of `slot`.
pub data Shortage {
  resource: Resource,
  slot: Size,
  amount: Int,
  since: Size,
  contributors: List<Contributor>,
}

// This slot began with a full battery, or an empty memory.
spec fn starts_fresh(forecast: Forecast, resource: Resource, slot: Int) -> Bool {
  level = forecast.outcomes.get(slot - 1)?.after else forecast.start
  match resource {
    :power => level.charge == forecast.capacity.charge
    :memory => level.stored == 0
  }
}

spec fn is_last_fresh_start(forecast: Forecast, resource: Resource, since: Int, slot: Int) -> Bool {
  0 <= since <= slot
    and (since == 0 or starts_fresh(forecast, resource, since))
    and every later in since + 1..slot + 1 { not starts_fresh(forecast, resource, later) }
}

// What this equipment takes of the battery or the memory in one slot.
spec fn demand(plan: Plan, resource: Resource, item: Equipment, slot: Int) -> Int {
  claim 0 <= result <= 3_600_000_000_000

  match resource {
    :power => milliwatts(item, slot) * plan.slot_seconds
    :memory => if item.is_radio { 0 } else { bytes_per_second(item, slot) * plan.slot_seconds }
  }
}

// The same, over the slots `first..end`.
spec fn demand_over(plan: Plan, resource: Resource, item: Equipment, first: Int, end: Int) -> Int {
  claim 0 <= result <= 3_600_000_000_000 * max(end - first, 0)

  range_list(first, end).sum(slot => demand(plan, resource, item, slot))
}

// All that could be blamed for these slots, in the order of the grid. The data that the orbit began
// with is only blamed if the memory hasn't been empty since.
spec fn suspects(
  plan: Plan,
  forecast: Forecast,
  resource: Resource,
  first: Int,
  last: Int,
) -> [Contributor] {
  if not (0 <= first <= last < plan.slots.size) { return [] }
  rows = plan.equipment.map(item => Contributor {
    name: item.name,
    amount: demand_over(plan, resource, item.value, first, last + 1),
  })

  if resource is :power { return rows }
  rows + [
    Contributor {
      name: "data at start",
      amount: if first == 0 { forecast.start.stored } else { 0 },
    },
  ]
}

// `ranked` has just those that took something, largest first, with equals in their first order.
spec fn is_ranking(ranked: [Contributor], all: [Contributor]) -> Bool {
  users = all.filter(contributor => contributor.amount > 0)
  is_permutation(ranked, users)
    and (every i in 1..ranked.size { ranked[i - 1].amount >= ranked[i].amount })
    and keeps_ties(ranked, users, (a, b) => a.amount > b.amount)
}

// Returns what falls short in this slot, which may be both power and memory.
pub fn shortages_in(plan: Plan, forecast: Forecast, slot: Size) -> List<Shortage> {
  require slot < plan.slots.size == forecast.outcomes.size
  claim result.is_empty() == not forecast.outcomes[slot].has_shortage()
  claim every shortage in result {
    every i in 1..shortage.contributors.size {
      shortage.contributors[i - 1].amount >= shortage.contributors[i].amount
    }
  }

  // Each resource that falls short is reported once, with the amount that's missing or lost.
  claim result.count(shortage => shortage.resource is :power)
    == if forecast.outcomes[slot].energy_missing > 0 { 1 } else { 0 }
  claim result.count(shortage => shortage.resource is :memory)
    == if forecast.outcomes[slot].data_lost > 0 { 1 } else { 0 }
  claim every shortage in result {
    shortage.slot == slot
      and shortage.amount == match shortage.resource {
        :power => forecast.outcomes[slot].energy_missing
        :memory => forecast.outcomes[slot].data_lost
      }
  }

  // Its contributors are all that took some since the battery was last full or the memory last
  // empty.
  claim every shortage in result {
    is_last_fresh_start(forecast, shortage.resource, shortage.since, slot)
      and is_ranking(
        shortage.contributors,
        suspects(plan, forecast, shortage.resource, shortage.since, slot),
      )
  }

  var found = List<Shortage>()
  for resource in Resource.all {
    amount = resource.shortfall(forecast.outcomes[slot])
    if amount == 0 { continue }
    since = last_fresh_start(forecast, resource, slot)
    contributors = largest_first(contributions(plan, forecast, resource, since, slot))
    found.push(Shortage { resource, slot, amount, since, contributors })
  }

  found
}

// Returns the latest slot up to this one that began with a full battery, or an empty memory, or
// else the first slot. Using less before then would have made no difference.
fn last_fresh_start(forecast: Forecast, resource: Resource, slot: Size) -> Size {
  require slot < forecast.outcomes.size
  claim is_last_fresh_start(forecast, resource, result, slot)

  var since = slot
  while since > 0
      and not resource.is_all_available(forecast.level_before(since), forecast.capacity) {
    since -= 1
  }

  since
}

fn contributions(
  plan: Plan,
  forecast: Forecast,
  resource: Resource,
  first: Size,
  last: Size,
) -> List<Contributor> {
  proved require last < plan.slots.size == forecast.outcomes.size
  proved require is_last_fresh_start(forecast, resource, first, last)
  claim result == suspects(plan, forecast, resource, first, last)

  var all = List<Contributor>()
  for row, item in plan.equipment {
    invariant all == suspects(plan, forecast, resource, first, last)[..row]

    var amount = 0
    for slot in first..=last {
      invariant amount == demand_over(plan, resource, item.value, first, slot)

      amount += taken_by(resource, item.value, slot, plan.slot_seconds)
    }

    all.push(Contributor { name: item.name, amount })
  }

  if resource is :memory {
    all.push(Contributor { name: "data at start", amount: forecast.level_before(first).stored })
  }

  all
}

fn taken_by(resource: Resource, item: Equipment, slot: Size, seconds: SlotSeconds) -> Int {
  match resource {
    :power => energy_used(item, slot, seconds)
    :memory => if item.is_radio { 0 } else { data_moved(item, slot, seconds) }
  }
}

// Leaves out those that took nothing. Equals stay in the order of the grid.
fn largest_first(all: [Contributor]) -> List<Contributor> {
  claim is_ranking(result, all)

  all.filter(contributor => contributor.amount > 0).sorted_by(contributor => -contributor.amount)
}
