// Everything that a person can change, as one value.
import ./practice { Shape }
import ./ranges { Level }
import ./sample { Age, Sample, Uncertainty }

pub data Survey {
  shape: Shape = Shape {},
  samples: List<Sample>,
  selected: Size = 0,
  level: Level = 954,
} where selected < samples.size

// Three invented samples from one roof beam, whose outermost ring grew in 433 BC.
pub fn Survey.example() -> Survey {
  Survey {
    samples: [
      Sample { letter: :a, name: "Beam, outer wood", age: 2290, error: 15, ring: 5 },
      Sample { letter: :b, name: "Beam, middle wood", age: 2220, error: 20, ring: 45 },
      Sample { letter: :c, name: "Beam, heartwood", age: 2355, error: 20, ring: 110 },
    ],
  }
}

// The edits of a sample apply to the one that is selected.
pub type Edit = name(Text) | age(Age) | error(Uncertainty) | level(Level)

pub fn Survey.apply(edit self, change: Edit) {
  match change {
    :name(name) => @samples[@selected].name = name.trim()
    :age(age) => @samples[@selected].age = age
    :error(error) => @samples[@selected].error = error
    :level(level) => @level = level
  }
}
