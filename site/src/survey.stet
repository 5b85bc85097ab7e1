// Everything that a person can change, as one value.
import ./practice { Shape }
import ./ranges { Level }
import ./sample { Sample }

pub data Survey {
  shape: Shape = Shape {},
  samples: List<Sample>,
  selected: Size = 0,
  level: Level = 954,
} where selected < samples.size

// Three invented samples from one roof beam, whose outermost ring grew in 433 BC.
pub fn Survey.example() -> Survey {
  Survey {
    samples: [
      Sample { letter: :a, name: "Beam, outer wood", age: 2290, error: 15, ring: 5 },
      Sample { letter: :b, name: "Beam, middle wood", age: 2220, error: 20, ring: 45 },
      Sample { letter: :c, name: "Beam, heartwood", age: 2355, error: 20, ring: 110 },
    ],
  }
}
