// Proves that a student can act on a shortage's explanation.
part of shortage

// The harm to rule out: a student is told of a shortage, and what's blamed couldn't have caused it.
pub proof fn contributors_cover_the_shortage(plan: Plan, slot: Size) {
  require slot < plan.slots.size
  claim every shortage in shortages_in(plan, Forecast.of(plan), slot) {
    not shortage.contributors.is_empty()
      and shortage.contributors.sum(contributor => contributor.amount) >= shortage.amount
  }

  forecast = Forecast.of(plan)
  prove every shortage in shortages_in(plan, forecast, slot) {
    shortage.contributors.sum(contributor => contributor.amount) >= shortage.amount
  } by {
    all = suspects(plan, forecast, shortage.resource, shortage.since, slot)
    suspects_cover_the_slot(plan, forecast, shortage.resource, shortage.since, slot)
    ranking_keeps_the_total(shortage.contributors, all)
    demand_covers_the_shortfall(plan, shortage.resource, slot)
  }
}

proof fn demand_covers_the_shortfall(plan: Plan, resource: Resource, slot: Size) {
  require slot < plan.slots.size
  claim plan.equipment.sum(item => demand(plan, resource, item.value, slot))
    >= resource.shortfall(Forecast.of(plan).outcomes[slot])
}

proof fn suspects_cover_the_slot(
  plan: Plan,
  forecast: Forecast,
  resource: Resource,
  first: Int,
  last: Int,
) {
  require 0 <= first <= last < plan.slots.size
  claim suspects(plan, forecast, resource, first, last).sum(contributor => contributor.amount)
    >= plan.equipment.sum(item => demand(plan, resource, item.value, last))
}

proof fn ranking_keeps_the_total(ranked: [Contributor], all: [Contributor]) {
  require is_ranking(ranked, all)
  claim ranked.sum(contributor => contributor.amount) >= all.sum(contributor => contributor.amount)
}

// The charge or the free memory after the slots `first..end`, if there had been `spare` before
// them. It's below zero if the last of them falls short.
spec fn spare_after(
  forecast: Forecast,
  resource: Resource,
  spare: Int,
  first: Int,
  end: Int,
) -> Int {
  decreases max(end, 0)

  if not (0 <= first < end <= forecast.flows.size) { return spare }
  before = max(spare_after(forecast, resource, spare, first, end - 1), 0)
  flow = forecast.flows[end - 1]
  match resource {
    :power => min(before + flow.harvested - flow.used, forecast.capacity.charge)
    :memory => min(before + flow.downlink - flow.recorded, forecast.capacity.stored)
  }
}

spec fn capacity_of(forecast: Forecast, resource: Resource) -> Int {
  match resource {
    :power => forecast.capacity.charge
    :memory => forecast.capacity.stored
  }
}

// Another harm: the real cause is in the slots that weren't counted. However much had been saved in
// those, the shortage would be at least as large.
pub proof fn saving_earlier_would_not_help(plan: Plan, forecast: Forecast, slot: Size, spare: Int) {
  require slot < plan.slots.size == forecast.outcomes.size
  claim every shortage in shortages_in(plan, forecast, slot) {
    if shortage.since > 0 and spare <= capacity_of(forecast, shortage.resource) {
      spare_after(forecast, shortage.resource, spare, shortage.since, slot + 1) <= -shortage.amount
    }
  } by {
    no_better_than_a_fresh_start(forecast, shortage.resource, spare, shortage.since, slot)
  }
}

proof fn no_better_than_a_fresh_start(
  forecast: Forecast,
  resource: Resource,
  spare: Int,
  first: Int,
  end: Int,
) {
  require 0 <= first <= end <= forecast.flows.size
  require starts_fresh(forecast, resource, first), spare <= capacity_of(forecast, resource)
  decreases end
  claim spare_after(forecast, resource, spare, first, end) <= match resource {
    :power => forecast.level_before(end).charge
    :memory => forecast.capacity.stored - forecast.level_before(end).stored
  }

  if first < end {
    no_better_than_a_fresh_start(forecast, resource, spare, first, end - 1)
  }
}
