// The timbers that samples can be linked in.
import json { Json }

pub table Timber | number: Int {
  one            | 1
  two            | 2
  three          | 3
  four           | 4
}

pub Timber is Json

pub type TimberName = Text where it.char_count() <= 60, "Use up to 60 characters."

// A name for each timber, in order of number.
pub type TimberNames = List<TimberName> where it.size == 4

pub const no_names: TimberNames = ["", "", "", ""]

pub fn Timber.label(self, names: TimberNames) -> Text {
  name = names[Int(self)]
  if name.is_empty() { "Timber {@number}" } else { "Timber {@number}: {name}" }
}
