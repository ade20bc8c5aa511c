// Proves that a student can act on a shortage's explanation.
part of shortage

// The harm to rule out: a student is told of a shortage, and what's blamed couldn't have caused it.
pub proof fn contributors_cover_the_shortage(plan: Plan, orbit: Orbit, slot: Size) {
  require slot < plan.slots.size, orbit == 1 or is_clear_before(Forecast.of(plan), orbit, slot)
  claim every shortage in shortages_in(plan, Forecast.of(plan), orbit, slot) {
    not shortage.contributors.is_empty()
      and shortage.contributors.sum(contributor => contributor.amount) >= shortage.amount
  }

  first = Forecast.of(plan)
  prove every shortage in shortages_in(plan, first, orbit, slot) {
    shortage.contributors.sum(contributor => contributor.amount) >= shortage.amount
  } by {
    all = suspects(plan, first, shortage.resource, shortage.since, orbit, slot)
    suspects_cover_the_slot(plan, first, shortage.resource, shortage.since, orbit, slot)
    ranking_keeps_the_total(shortage.contributors, all)
    demand_covers_the_shortfall(plan, shortage.resource, orbit, slot)
  }
}

proof fn demand_covers_the_shortfall(plan: Plan, resource: Resource, orbit: Orbit, slot: Size) {
  require slot < plan.slots.size
  claim plan.equipment.sum(item => demand(plan, resource, item.value, slot))
    >= shortfall_at(Forecast.of(plan), resource, orbit, slot)
}

proof fn suspects_cover_the_slot(
  plan: Plan,
  first: Forecast,
  resource: Resource,
  since: Int,
  orbit: Orbit,
  last: Int,
) {
  require 0 <= since < plan.slots.size, 0 <= last < plan.slots.size, orbit > 1 or since <= last
  claim suspects(plan, first, resource, since, orbit, last).sum(contributor => contributor.amount)
    >= plan.equipment.sum(item => demand(plan, resource, item.value, last))

  prove every item in plan.equipment {
    demand_until(plan, resource, item.value, since, orbit, last + 1)
      >= demand(plan, resource, item.value, last)
  } by {
    demand_includes_the_slot(plan, resource, item.value, since, orbit, last)
  }
}

proof fn demand_includes_the_slot(
  plan: Plan,
  resource: Resource,
  item: Equipment,
  since: Size,
  orbit: Orbit,
  last: Size,
) {
  require orbit > 1 or since <= last
  claim demand_until(plan, resource, item, since, orbit, last + 1)
    >= demand(plan, resource, item, last)
}

proof fn ranking_keeps_the_total(ranked: [Contributor], all: [Contributor]) {
  require is_ranking(ranked, all)
  claim ranked.sum(contributor => contributor.amount) >= all.sum(contributor => contributor.amount)
}

// The charge or the free memory after the slots `since..end`, if there had been `spare` before
// them. It's below zero by as much as the last of them falls short. `orbits.spare_from` would hide
// that amount, and can only begin at the start of an orbit.
spec fn spare_after(first: Forecast, resource: Resource, spare: Int, since: Int, end: Int) -> Int {
  decreases max(end, 0)

  if not (0 <= since < end <= first.flows.size) { return spare }
  before = max(spare_after(first, resource, spare, since, end - 1), 0)
  flow = first.flows[end - 1]
  match resource {
    :power => min(before + flow.harvested - flow.used, first.capacity.charge)
    :memory => min(before + flow.downlink - flow.recorded, first.capacity.stored)
  }
}

spec fn capacity_of(first: Forecast, resource: Resource) -> Int {
  match resource {
    :power => first.capacity.charge
    :memory => first.capacity.stored
  }
}

// Another harm: the real cause is in the slots that weren't counted. However much had been saved in
// those, the shortage would be at least as large.
pub proof fn saving_earlier_would_not_help(plan: Plan, first: Forecast, slot: Size, spare: Int) {
  require slot < plan.slots.size == first.outcomes.size
  claim every shortage in shortages_in(plan, first, 1, slot) {
    if shortage.since > 0 and spare <= capacity_of(first, shortage.resource) {
      spare_after(first, shortage.resource, spare, shortage.since, slot + 1) <= -shortage.amount
    }
  } by {
    orbits.shortfalls_match(first, 1, first)
    no_better_than_a_fresh_start(first, shortage.resource, spare, shortage.since, slot)
  }
}

// The same for a shortage in a later orbit: orbit 1 would end no better off.
pub proof fn saving_earlier_would_not_help_later(
  plan: Plan,
  first: Forecast,
  orbit: Orbit,
  slot: Size,
  spare: Int,
) {
  require slot < plan.slots.size == first.outcomes.size, is_clear_before(first, orbit, slot)
  claim every shortage in shortages_in(plan, first, orbit, slot) {
    if shortage.since > 0 and spare <= capacity_of(first, shortage.resource) {
      spare_after(first, shortage.resource, spare, shortage.since, plan.slots.size)
        <= shortage.resource.spare(first.end(), first.capacity)
    }
  } by {
    no_better_than_a_fresh_start(first, shortage.resource, spare, shortage.since, plan.slots.size)
  }
}

proof fn no_better_than_a_fresh_start(
  first: Forecast,
  resource: Resource,
  spare: Int,
  since: Int,
  end: Int,
) {
  require 0 <= since <= end <= first.flows.size
  require starts_fresh(first, resource, since), spare <= capacity_of(first, resource)
  decreases end
  claim spare_after(first, resource, spare, since, end) <= match resource {
    :power => first.level_before(end).charge
    :memory => first.capacity.stored - first.level_before(end).stored
  }

  if since < end {
    no_better_than_a_fresh_start(first, resource, spare, since, end - 1)
  }
}

proof fn never_fresh_again(first: Forecast, resource: Resource, orbit: Int, slot: Int) {
  require orbit == 1 or is_clear_before(first, orbit, slot)
  require shortfall_at(first, resource, orbit, slot) > 0
  claim is_never_fresh_again(first, resource, orbit, slot)

  prove every later in 2..orbit + 1 {
    every at in 0..first.flows.size {
      if later < orbit or at <= slot {
        spare_at(first, resource, later, at) < resource.held(first.capacity)
      }
    }
  } by {
    not_fresh_at(first, resource, orbit, slot, later, at)
  }
}

proof fn not_fresh_at(
  first: Forecast,
  resource: Resource,
  orbit: Int,
  slot: Int,
  later: Int,
  at: Int,
) {
  require is_clear_before(first, orbit, slot), shortfall_at(first, resource, orbit, slot) > 0
  require 2 <= later <= orbit, 0 <= at < first.flows.size, later < orbit or at <= slot
  claim spare_at(first, resource, later, at) < resource.held(first.capacity)

  // Orbit 1 wasn't short in that slot, so the level falls from orbit to orbit.
  start = orbits.spare_before(first, resource, 1)
  last = orbits.spare_before(first, resource, orbit)
  if start <= last {
    orbits.more_is_never_worse(first, resource, start, last, slot)
  }

  orbits.drift_is_one_way(first, resource, 1, orbit)
  orbits.drift_is_one_way(first, resource, later - 1, later)

  // So if `later` were fresh there, the orbit before it would be too, and they'd go on alike.
  less = orbits.spare_before(first, resource, later)
  more = orbits.spare_before(first, resource, later - 1)
  orbits.more_is_never_worse(first, resource, less, more, at)
  if spare_at(first, resource, later, at) < resource.held(first.capacity) { return }
  if later == orbit {
    orbits.equal_levels_stay_equal(first, resource, less, more, at, slot)
  } else {
    orbits.equal_levels_stay_equal(first, resource, less, more, at, first.flows.size)
    orbits.no_change_lasts(first, resource, later, orbit)
  }
}

proof fn whole_orbits_add_up(
  plan: Plan,
  resource: Resource,
  item: Equipment,
  since: Size,
  orbit: Int,
) {
  require orbit >= 1
  decreases orbit
  claim demand_until(plan, resource, item, since, orbit, plan.slots.size)
    == demand_over(plan, resource, item, since, plan.slots.size)
      + (orbit - 1) * demand_over(plan, resource, item, 0, plan.slots.size)

  if orbit > 1 { whole_orbits_add_up(plan, resource, item, since, orbit - 1) }
}
