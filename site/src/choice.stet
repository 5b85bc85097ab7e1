// The dates that can be compared.
import json { Json }
import ./sample { Letter, Sample }
import ./timber { Timber }

// A timber stands for its outermost ring.
pub type Choice = timber(Timber) | sample(Letter)
pub Choice is Json

pub fn Choice.is_offered(self, samples: [Sample]) -> Bool {
  match self {
    :timber(timber) => samples.any(it => it.is_in(timber))
    :sample(letter) => samples.any(it => it.letter == letter)
  }
}

// The timbers in use, and then the samples.
pub fn menu(samples: [Sample]) -> List<Choice> {
  timbers = Timber.all.map(timber => Choice.timber(timber)).filter(it => it.is_offered(samples))
  timbers + samples.map(it => Choice.sample(it.letter))
}

// What is chosen in the two menus.
pub data Choices { first: Choice? = none, second: Choice? = none }
pub Choices is Json

// Clears whichever is no longer offered.
pub fn Choices.among(self, samples: [Sample]) -> Choices {
  Choices { first: if_offered(@first, samples), second: if_offered(@second, samples) }
}

fn if_offered(chosen: Choice?, samples: [Sample]) -> Choice? {
  if chosen is some(it) and it.is_offered(samples) { it } else { none }
}
