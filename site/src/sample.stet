import json { Json }
import ./timber { Timber }

// A sample keeps its letter, and the color that goes with it, for as long as it exists.
pub type Letter = a | b | c | d | e | f | g | h | i | j | k | l
pub Letter is Json

pub fn Letter.capital(self) -> Text { @name.upper_ascii() }

pub const max_age = 60_000
pub const max_error = 5000
pub const max_ring = 5000

pub type Age = Int where 0 <= it <= max_age, "Enter an age from 0 to 60000."
pub type Uncertainty = Int where 1 <= it <= max_error, "Enter an uncertainty from 1 to 5000."
pub type Ring = Int where 0 <= it <= max_ring, "Enter a ring count from 0 to 5000."

// The laboratory reports `age` ± `error`, which is one standard deviation. `ring` counts inward
// from the timber's outermost ring, which is 0. It and `timber` only matter while the sample is
// linked.
pub data Sample {
  key letter: Letter,
  name: Text = "",
  age: Age,
  error: Uncertainty,
  ring: Ring = 0,
  is_linked: Bool = false,
  timber: Timber = :one,
}

pub Sample is Json

pub fn Sample.measurement(self) -> Text { "{@age} ± {@error} BP" }

pub fn Sample.is_in(self, timber: Timber) -> Bool { @is_linked and @timber == timber }

pub fn Sample.linked_timber(self) -> Timber? {
  if @is_linked { @timber } else { none }
}
