// Explains a shortage: how large it is, and what contributed to it. Throughout, `first` is the
// forecast for orbit 1.
part proofs/shortage

import ./equipment { Equipment }
import ./forecast { Forecast, bytes_per_second, data_moved, energy_used, milliwatts }
import ./orbits { Orbit, forecast_for, is_clear_before, shortfall_at, spare_at }
import ./plan { Plan }
import ./resource { Resource }
import ./units { SlotSeconds }

// `amount` is in millijoules or bytes, as it is in a Shortage.
pub data Contributor { name: Text, amount: i128 }

// The contributors are counted from the start of the slot `since`, which is always in orbit 1, to
// the end of `slot` in `orbit`.
pub data Shortage {
  resource: Resource,
  orbit: Orbit,
  slot: Size,
  amount: Int,
  since: Size,
  contributors: List<Contributor>,
}

// This slot began with a full battery, or an empty memory.
spec fn starts_fresh(first: Forecast, resource: Resource, slot: Int) -> Bool {
  level = first.outcomes.get(slot - 1)?.after else first.start
  match resource {
    :power => level.charge == first.capacity.charge
    :memory => level.stored == 0
  }
}

spec fn is_last_fresh_start(first: Forecast, resource: Resource, since: Int, slot: Int) -> Bool {
  0 <= since <= slot
    and (since == 0 or starts_fresh(first, resource, since))
    and every later in since + 1..slot + 1 { not starts_fresh(first, resource, later) }
}

// After orbit 1, no slot up to this one began with a full battery, or an empty memory.
spec fn is_never_fresh_again(first: Forecast, resource: Resource, orbit: Int, slot: Int) -> Bool {
  every later in 2..orbit + 1 {
    every at in 0..first.flows.size {
      if later < orbit or at <= slot {
        spare_at(first, resource, later, at) < resource.held(first.capacity)
      }
    }
  }
}

// What this equipment takes of the battery or the memory in one slot.
spec fn demand(plan: Plan, resource: Resource, item: Equipment, slot: Int) -> Int {
  claim 0 <= result <= 3_600_000_000_000

  match resource {
    :power => milliwatts(item, slot) * plan.slot_seconds
    :memory => if item.is_radio { 0 } else { bytes_per_second(item, slot) * plan.slot_seconds }
  }
}

// The same, over the slots `since..end`.
spec fn demand_over(plan: Plan, resource: Resource, item: Equipment, since: Int, end: Int) -> Int {
  claim 0 <= result <= 3_600_000_000_000 * max(end - since, 0)

  range_list(since, end).sum(slot => demand(plan, resource, item, slot))
}

// The same, from the slot `since` of orbit 1 up to the slot `end` of this orbit.
spec fn demand_until(
  plan: Plan,
  resource: Resource,
  item: Equipment,
  since: Size,
  orbit: Int,
  end: Int,
) -> Int {
  decreases max(orbit, 0)
  claim if end <= plan.slots.size { 0 <= result <= 36_000_000_000_000_000 * max(orbit, 1) }

  if orbit <= 1 { return demand_over(plan, resource, item, since, end) }
  demand_until(plan, resource, item, since, orbit - 1, plan.slots.size)
    + demand_over(plan, resource, item, 0, end)
}

// All that could be blamed for these slots, in the order of the grid. The data that orbit 1 began
// with is only blamed if the memory hasn't been empty since.
spec fn suspects(
  plan: Plan,
  first: Forecast,
  resource: Resource,
  since: Int,
  orbit: Orbit,
  last: Int,
) -> [Contributor] {
  if not (0 <= since < plan.slots.size and 0 <= last < plan.slots.size) { return [] }
  rows = plan.equipment.map(item => Contributor {
    name: item.name,
    amount: demand_until(plan, resource, item.value, since, orbit, last + 1),
  })

  if resource is :power { return rows }
  rows + [
    Contributor { name: "data at start", amount: if since == 0 { first.start.stored } else { 0 } },
  ]
}

// `ranked` has just those that took something, largest first, with equals in their first order.
spec fn is_ranking(ranked: [Contributor], all: [Contributor]) -> Bool {
  users = all.filter(contributor => contributor.amount > 0)
  is_permutation(ranked, users)
    and (every i in 1..ranked.size { ranked[i - 1].amount >= ranked[i].amount })
    and keeps_ties(ranked, users, (a, b) => a.amount > b.amount)
}

// Returns what falls short in this slot, which may be both power and memory. Past orbit 1, only the
// first shortage can be explained.
pub fn shortages_in(plan: Plan, first: Forecast, orbit: Orbit, slot: Size) -> List<Shortage> {
  require slot < plan.slots.size == first.outcomes.size
  proved require orbit == 1 or is_clear_before(first, orbit, slot)
  claim result.is_empty() == not orbits.is_short_at(first, orbit, slot)

  // Each resource that falls short is reported once, with the amount that's missing or lost.
  claim result.count(shortage => shortage.resource is :power)
    == if shortfall_at(first, :power, orbit, slot) > 0 { 1 } else { 0 }
  claim result.count(shortage => shortage.resource is :memory)
    == if shortfall_at(first, :memory, orbit, slot) > 0 { 1 } else { 0 }
  claim every shortage in result {
    shortage.orbit == orbit
      and shortage.slot == slot
      and shortage.amount == shortfall_at(first, shortage.resource, orbit, slot)
  }

  // Its contributors are all that took some since the battery was last full or the memory last
  // empty, largest first.
  claim every shortage in result {
    is_last_fresh_start(
      first,
      shortage.resource,
      shortage.since,
      if orbit == 1 { slot } else { plan.slots.size - 1 },
    )
      and is_never_fresh_again(first, shortage.resource, orbit, slot)
      and is_ranking(
        shortage.contributors,
        suspects(plan, first, shortage.resource, shortage.since, orbit, slot),
      )
  }

  flown = forecast_for(first, orbit)
  proof orbits.shortfalls_match(first, orbit, flown)
  var found = List<Shortage>()
  for resource in Resource.all {
    amount = resource.shortfall(flown.outcomes[slot])
    if amount == 0 { continue }

    // A fresh start after orbit 1 would lead to the same levels as in the orbit before it, and
    // those weren't short.
    proof never_fresh_again(first, resource, orbit, slot)
    since = last_fresh_start(first, resource, if orbit == 1 { slot } else { plan.slots.size - 1 })
    contributors = largest_first(contributions(plan, first, resource, since, orbit, slot))
    found.push(Shortage { resource, orbit, slot, amount, since, contributors })
  }

  found
}

// Returns the latest slot up to this one that began with a full battery, or an empty memory, or
// else the first slot. Using less before then would have made no difference.
fn last_fresh_start(first: Forecast, resource: Resource, slot: Size) -> Size {
  require slot < first.outcomes.size
  claim is_last_fresh_start(first, resource, result, slot)

  var since = slot
  while since > 0 and not resource.is_all_available(first.level_before(since), first.capacity) {
    since -= 1
  }

  since
}

fn contributions(
  plan: Plan,
  first: Forecast,
  resource: Resource,
  since: Size,
  orbit: Orbit,
  last: Size,
) -> List<Contributor> {
  proved require since < plan.slots.size, last < plan.slots.size == first.outcomes.size
  proved require since == 0 or starts_fresh(first, resource, since)
  claim result == suspects(plan, first, resource, since, orbit, last)

  var all = List<Contributor>()
  for item in plan.equipment {
    amount = taken_until(plan, resource, item.value, since, orbit, last + 1)
    all.push(Contributor { name: item.name, amount })
  }

  if resource is :memory {
    all.push(Contributor { name: "data at start", amount: first.level_before(since).stored })
  }

  all
}

fn taken_until(
  plan: Plan,
  resource: Resource,
  item: Equipment,
  since: Size,
  orbit: Orbit,
  end: Size,
) -> i128 {
  claim result == demand_until(plan, resource, item, since, orbit, end)

  if orbit == 1 { return taken_over(plan, resource, item, since, end) }
  proof whole_orbits_add_up(plan, resource, item, since, orbit - 1)
  taken_over(plan, resource, item, since, plan.slots.size)
    + i128(orbit - 2) * taken_over(plan, resource, item, 0, plan.slots.size)
    + taken_over(plan, resource, item, 0, end)
}

fn taken_over(plan: Plan, resource: Resource, item: Equipment, since: Size, end: Size) -> Int {
  claim result == demand_over(plan, resource, item, since, end)

  var amount = 0
  for slot in since..end {
    invariant amount == demand_over(plan, resource, item, since, slot)

    amount += taken_by(resource, item, slot, plan.slot_seconds)
  }

  amount
}

fn taken_by(resource: Resource, item: Equipment, slot: Size, seconds: SlotSeconds) -> Int {
  match resource {
    :power => energy_used(item, slot, seconds)
    :memory => if item.is_radio { 0 } else { data_moved(item, slot, seconds) }
  }
}

// Leaves out those that took nothing. Equals stay in the order of the grid.
fn largest_first(all: [Contributor]) -> List<Contributor> {
  claim is_ranking(result, all)

  all.filter(contributor => contributor.amount > 0).sorted_by(contributor => -contributor.amount)
}
