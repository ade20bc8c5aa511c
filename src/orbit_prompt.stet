// The dialog that asks which orbit to show. Unlike a form, it has nothing to do with the plan.
import ./field { Field }
import ./orbits { Orbit, last_orbit }

// `problem` says why the number was last refused.
pub data OrbitPrompt {
  number: Field = Field { label: "Orbit number", typed: "" },
  problem: Text = "",
}

// Fails with a Refusal if what's typed is no orbit's number.
pub fn OrbitPrompt.orbit(self) -> Orbit { @number.whole_number(last_orbit) }
