// A slow model of the orbits, written from the rules. It flies a sample one second at a time, where
// the program takes a slot at once, and it calls none of the program's code.
import ./budget { Level, Outcome }
import ./resource { Resource }
import ./samples { Sample }
import ./shortage { Contributor, Shortage }

pub fn start(sample: Sample) -> Level {
  Level {
    charge: sample.milliwatt_hours(sample.charge) * 3600,
    stored: sample.bytes(sample.stored),
  }
}

// Flies orbit 1.
pub fn fly(sample: Sample) -> List<Outcome> { fly_from(sample, start(sample)) }

// Flies one orbit after another, each from where the one before it ended.
pub fn fly_orbits(sample: Sample, count: Size) -> List<List<Outcome>> {
  var flown = List<List<Outcome>>(), level = start(sample)
  for _ in 0..count {
    outcomes = fly_from(sample, level)
    level = outcomes[outcomes.size - 1].after
    flown.push(outcomes)
  }

  flown
}

// Returns the start of the first orbit that ends as it began, if that's one of the first `count`
// and there's no shortage by its end.
pub fn settled_level(sample: Sample, count: Size) -> Level? {
  var level = start(sample)
  for outcomes in fly_orbits(sample, count) {
    if runs_short(outcomes) { return none }
    end = outcomes[outcomes.size - 1].after
    if end == level { return level }
    level = end
  }

  none
}

pub fn is_repeatable_from(sample: Sample, level: Level) -> Bool {
  outcomes = fly_from(sample, level)
  end = outcomes[outcomes.size - 1].after
  not runs_short(outcomes) and end.charge >= level.charge and end.stored <= level.stored
}

fn runs_short(outcomes: [Outcome]) -> Bool {
  outcomes.any(outcome => outcome.energy_missing > 0 or outcome.data_lost > 0)
}

fn fly_from(sample: Sample, level: Level) -> List<Outcome> {
  var charge = Int(level.charge), stored = Int(level.stored)
  battery = start(sample).charge + sample.milliwatt_hours(sample.spare_charge) * 3600
  memory = start(sample).stored + sample.bytes(sample.spare_memory)

  var flown = List<Outcome>()
  for slot in sample.slots() {
    var load = 0, recording = 0, sending = 0
    for row, item in sample.equipment() {
      mode = slot.modes[row]
      if mode == 0 { continue }
      milliwatts = sample.per_second(item.watts[mode - 1])
      rate = sample.per_second(item.rates[mode - 1])
      load += milliwatts
      if not item.is_radio { recording += rate }
      if item.is_radio and slot.is_pass { sending += rate }
    }

    solar = if slot.is_sunlit { sample.solar_milliwatts() } else { 0 }
    var energy_lost = 0, energy_missing = 0, sent = 0, data_lost = 0
    for _ in 0..sample.seconds {
      charge += solar - load
      if charge > battery {
        (charge, energy_lost) = (battery, energy_lost + charge - battery)
      }

      if charge < 0 { (charge, energy_missing) = (0, energy_missing - charge) }

      stored += recording
      sent += min(sending, stored)
      stored -= min(sending, stored)
      if stored > memory { (stored, data_lost) = (memory, data_lost + stored - memory) }
    }

    after = Level { charge, stored }
    flown.push(Outcome { after, energy_lost, energy_missing, sent, data_lost })
  }

  flown
}

// What each piece of equipment has taken of a resource, from the slot `since` on. That's counted
// from the start of orbit 1.
data Tally { resource: Resource, since: Size, taken: List<Contributor> }

fn Tally.new(resource: Resource, since: Size) -> Tally {
  Tally { resource, since, taken: samples.names.map(name => Contributor { name, amount: 0 }) }
}

// Picks the first of the largest, again and again.
fn Tally.shortage(self, orbit: Int, slot: Size, amount: Int) -> Shortage {
  var left = copy @taken, contributors = List<Contributor>()
  while left.any(one => one.amount > 0) {
    var largest = 0
    for at, one in left {
      if one.amount > left[largest].amount { largest = at }
    }

    contributors.push(left.remove(largest))
  }

  Shortage { resource: @resource, orbit, slot, amount, since: @since, contributors }
}

// Returns the shortages in the first slot that has any, within so many orbits.
pub fn first_shortages(sample: Sample, orbits: Size) -> List<Shortage> {
  shortages(sample, orbits).first_where(found => not found.is_empty()) else []
}

// Returns each slot's shortages. It keeps tallies as it goes, where the program looks back.
pub fn shortages(sample: Sample, orbits: Size = 1) -> List<List<Shortage>> {
  battery =
    (sample.milliwatt_hours(sample.charge) + sample.milliwatt_hours(sample.spare_charge)) * 3600
  slots = sample.slots()
  var power = Tally.new(:power, 0), memory = Tally.new(:memory, 0)
  memory.taken.push(Contributor { name: "data at start", amount: sample.bytes(sample.stored) })

  var all = List<List<Shortage>>()
  for at, outcome in fly_orbits(sample, orbits).join([]) {
    (orbit, place) = (at / slots.size + 1, at % slots.size)
    slot = slots[place]
    for row, item in sample.equipment() {
      mode = slot.modes[row]
      if mode == 0 { continue }
      power.taken[row].amount += sample.per_second(item.watts[mode - 1]) * sample.seconds
      if item.is_radio { continue }
      memory.taken[row].amount += sample.per_second(item.rates[mode - 1]) * sample.seconds
    }

    var found = List<Shortage>()
    if outcome.energy_missing > 0 {
      found.push(power.shortage(orbit, place, outcome.energy_missing))
    }

    if outcome.data_lost > 0 { found.push(memory.shortage(orbit, place, outcome.data_lost)) }
    all.push(found)

    if outcome.after.charge == battery { power = Tally.new(:power, at + 1) }
    if outcome.after.stored == 0 { memory = Tally.new(:memory, at + 1) }
  }

  all
}
