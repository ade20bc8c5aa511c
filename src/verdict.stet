// Whether a plan can be flown again and again.
part proofs/verdict

import ./forecast { Forecast }

pub type Verdict =
  | repeatable
  // The first slot in which the battery runs out or the memory overflows.
  | short(slot: Size)
  // There's no shortage, but the orbit ends with less charge or less free memory than it began.
  | ends_worse

pub fn judge(forecast: Forecast) -> Verdict {
  claim (result is :repeatable)
    == ((every outcome in forecast.outcomes {
      outcome.energy_missing == 0 and outcome.data_lost == 0
    })
      and forecast.end().charge >= forecast.start.charge
      and forecast.capacity.stored - forecast.end().stored
        >= forecast.capacity.stored - forecast.start.stored)
  claim (result is :short(_))
    == any outcome in forecast.outcomes { outcome.energy_missing > 0 or outcome.data_lost > 0 }
  claim if result is :short(slot) {
    slot < forecast.outcomes.size
      and (forecast.outcomes[slot].energy_missing > 0 or forecast.outcomes[slot].data_lost > 0)
      and every earlier in forecast.outcomes[..slot] {
        earlier.energy_missing == 0 and earlier.data_lost == 0
      }
  }

  if forecast.outcomes.find_where(outcome => outcome.has_shortage()) is some(slot) {
    return :short(slot)
  }

  end = forecast.end()
  if end.charge >= forecast.start.charge and end.stored <= forecast.start.stored {
    :repeatable
  } else {
    :ends_worse
  }
}
