// A slow model of an orbit, written from the rules. It flies a sample one second at a time, where
// the program takes a slot at once, and it calls none of the program's code.
import ./budget { Level, Outcome }
import ./samples { Sample }

pub fn fly(sample: Sample) -> List<Outcome> {
  var charge = sample.milliwatt_hours(sample.charge) * 3600, stored = sample.bytes(sample.stored)
  battery = charge + sample.milliwatt_hours(sample.spare_charge) * 3600
  memory = stored + sample.bytes(sample.spare_memory)

  var flown = List<Outcome>()
  for slot in sample.slots() {
    var load = 0, recording = 0, sending = 0
    for row, item in sample.equipment() {
      mode = slot.modes[row]
      if mode == 0 { continue }
      milliwatts = sample.per_second(item.watts[mode - 1])
      rate = sample.per_second(item.rates[mode - 1])
      load += milliwatts
      if not item.is_radio { recording += rate }
      if item.is_radio and slot.is_pass { sending += rate }
    }

    solar = if slot.is_sunlit { sample.solar_milliwatts() } else { 0 }
    var energy_lost = 0, energy_missing = 0, sent = 0, data_lost = 0
    for _ in 0..sample.seconds {
      charge += solar - load
      if charge > battery {
        (charge, energy_lost) = (battery, energy_lost + charge - battery)
      }

      if charge < 0 { (charge, energy_missing) = (0, energy_missing - charge) }

      stored += recording
      sent += min(sending, stored)
      stored -= min(sending, stored)
      if stored > memory { (stored, data_lost) = (memory, data_lost + stored - memory) }
    }

    after = Level { charge, stored }
    flown.push(Outcome { after, energy_lost, energy_missing, sent, data_lost })
  }

  flown
}
