// Proves that the orbits which the outlook skips have no shortage.
part of outlook

proof fn clear_in_between(first: Forecast, last: Int) {
  require is_clear(first, 1), last < 1 or is_clear(first, last)
  claim every orbit in 1..last + 1 { is_clear(first, orbit) } by {
    prove every slot in 0..first.flows.size { not is_short_at(first, orbit, slot) } by {
      no_worse_than_both_ends(first, :power, orbit, last, slot)
      no_worse_than_both_ends(first, :memory, orbit, last, slot)
    }
  }
}

proof fn no_worse_than_both_ends(
  first: Forecast,
  resource: Resource,
  orbit: Int,
  last: Int,
  slot: Int,
) {
  require 1 <= orbit <= last, slot >= 0
  claim shortfall_at(first, resource, orbit, slot)
    <= max(shortfall_at(first, resource, 1, slot), shortfall_at(first, resource, last, slot))

  orbits.drift_is_one_way(first, resource, 1, orbit)
  orbits.drift_is_one_way(first, resource, orbit, last)
  least = min(spare_before(first, resource, 1), spare_before(first, resource, last))
  orbits.more_is_never_worse(first, resource, least, spare_before(first, resource, orbit), slot)
}

proof fn clear_for_ever(first: Forecast, steady: Int) {
  require steady >= 1, is_steady(first, steady), is_clear(first, 1), is_clear(first, steady)
  claim every orbit: Int {
    if orbit >= 1 { is_clear(first, orbit) }
  } by {
    clear_after_all(first, steady, orbit)
  }
}

proof fn clear_after_all(first: Forecast, steady: Int, orbit: Int) {
  require steady >= 1, is_steady(first, steady), is_clear(first, 1), is_clear(first, steady)
  claim if orbit >= 1 { is_clear(first, orbit) }

  clear_in_between(first, steady)
  if orbit > steady {
    orbits.no_change_lasts(first, :power, steady, orbit)
    orbits.no_change_lasts(first, :memory, steady, orbit)
  }
}
