// Everything that a person can change, as one value.
import json { Json }
import ./choice { Choice, Choices }
import ./curve { Knots }
import ./practice { Shape, Wiggle }
import ./ranges { Level }
import ./sample { Age, Letter, Ring, Sample, Uncertainty, max_ring }
import ./timber { Timber, TimberName, TimberNames, no_names }

// A real curve has thousands of knots. They're frozen so that every step of Undo can share them.
pub data Pasted { name: Text, knots: Frozen<Knots> }
pub Pasted is Json

// Both curves are kept, so that one can go back and forth between them.
pub data Survey {
  shape: Shape = Shape {},
  pasted: Pasted? = none,
  uses_pasted: Bool = false,
  samples: List<Sample>,
  selected: Size = 0,
  level: Level = 954,
  // An age or an uncertainty has been changed in its field, whatever has become of it since.
  has_typed_measurement: Bool = false,
  timber_names: TimberNames = no_names,
  compared: Choices = Choices {},
} where selected < samples.size and has_distinct_letters(samples)

pub Survey is Json {
  is_saved = true
  version = 2

  // Any measurement but the example's may have been typed.
  fn upgrade(take old: SurveyV1) -> Survey {
    given = Survey.example().samples.map(it => (it.letter, it.age, it.error))
    Survey {
      shape: old.shape,
      pasted: old.pasted,
      uses_pasted: old.uses_pasted,
      samples: old.samples,
      selected: old.selected,
      level: old.level,
      has_typed_measurement: old.samples.any(it => not given.has((it.letter, it.age, it.error))),
    }
  }
}

// A survey as it was saved before typing was told from dragging.
data SurveyV1 {
  shape: Shape = Shape {},
  pasted: Pasted? = none,
  uses_pasted: Bool = false,
  samples: List<Sample>,
  selected: Size = 0,
  level: Level = 954,
} where selected < samples.size and has_distinct_letters(samples)

pub SurveyV1 is Json

fn has_distinct_letters(samples: [Sample]) -> Bool {
  every later in 0..samples.size {
    every earlier in 0..later { samples[earlier].letter != samples[later].letter }
  }
}

// Three invented samples from one roof beam, whose outermost ring grew in 433 BC.
pub fn Survey.example() -> Survey {
  Survey {
    samples: [
      Sample { letter: :a, name: "Beam, outer wood", age: 2290, error: 15, ring: 5 },
      Sample { letter: :b, name: "Beam, middle wood", age: 2220, error: 20, ring: 45 },
      Sample { letter: :c, name: "Beam, heartwood", age: 2355, error: 20, ring: 110 },
    ],
  }
}

// The edits of one sample apply to the one that is selected. Its handles send `age` and `error`,
// and its fields send `typed_age` and `typed_error`.
pub type Edit =
  | name(Text)
  | age(Age)
  | error(Uncertainty)
  | typed_age(Age)
  | typed_error(Uncertainty)
  | ring(Ring)
  | timber(Timber)
  | link(Bool)
  | link_all(Bool)
  | timber_name(Timber, TimberName)
  | add_sample
  | remove_sample
  | compare(Choices)
  | level(Level)
  | wiggle(Wiggle)
  | pull(year: Int, amount: Int)
  | reshape(Shape)
  | paste(Pasted)
  | use_pasted(Bool)
  | start_over(Survey)

pub fn Survey.apply(edit self, change: Edit) {
  // Only pasting changes a pasted curve, so shaping and the experiments never do.
  claim identical(@pasted, if change is :paste(pasted) { some(pasted) } else { old @pasted })

  // No other edit than these loses a sample, or changes one that isn't selected.
  claim if change is not (:remove_sample | :start_over(_)) {
    @samples.size >= old @samples.size and every i, before in old @samples {
      if change is :link_all(is_linked) {
        @samples[i] == Sample { ..before, is_linked }
      } else if i == old @selected {
        @samples[i] == edited(before, change)
      } else {
        @samples[i] == before
      }
    }
  }

  claim if change is :remove_sample and old @samples.size > 1 {
    @samples == (old @samples).without(old @selected)
  }

  // Only adding gives the survey another sample, and never a linked one, which would sway a
  // timber. It has the selected one's choice of timber.
  claim if change is not :start_over(_) {
    @samples.size <= old @samples.size
      or (change is :add_sample
        and @samples.size == old @samples.size + 1
        and not @samples[@samples.size - 1].is_linked
        and @samples[@samples.size - 1].timber == old @samples[@selected].timber)
  }

  // The probability and the curve are the ones that were last chosen.
  claim @level == match change {
    :level(level) => level
    :start_over(fresh) => fresh.level
    else => old @level
  }

  claim @uses_pasted == match change {
    :paste(_) => true
    :use_pasted(uses_pasted) => uses_pasted
    :start_over(fresh) => fresh.uses_pasted
    else => old @uses_pasted
  }

  claim change is (:wiggle(_) | :pull(_, _) | :reshape(_) | :start_over(_)) or @shape == old @shape

  // A timber keeps its name until it's given another, even while it's empty.
  claim every timber: Timber {
    @timber_names[Int(timber)] == match change {
      :timber_name(named, name) if named == timber => name.trim()
      :start_over(fresh) => fresh.timber_names[Int(timber)]
      else => old @timber_names[Int(timber)]
    }
  }

  // A choice lasts just as long as its sample exists, or its timber has a linked sample. So a new
  // sample never inherits the place of an old one that had its letter.
  spec wanted = match change {
    :compare(choices) => choices
    :start_over(fresh) => fresh.compared
    else => old @compared
  }

  claim @compared.first == surviving(wanted.first, @samples)
  claim @compared.second == surviving(wanted.second, @samples)

  // Typing another number is remembered, and only starting over forgets it.
  claim @has_typed_measurement == match change {
    :typed_age(_) | :typed_error(_) => old @has_typed_measurement or @samples != old @samples
    :start_over(fresh) => fresh.has_typed_measurement
    else => old @has_typed_measurement
  }

  match change {
    :name(name) => @samples[@selected].name = name.trim()
    :age(age) => @samples[@selected].age = age
    :error(error) => @samples[@selected].error = error
    :typed_age(age) => @type_in(Sample { ..@samples[@selected], age })
    :typed_error(error) => @type_in(Sample { ..@samples[@selected], error })
    :ring(ring) => @samples[@selected].ring = ring
    :timber(timber) => @samples[@selected].timber = timber
    :link(is_linked) => @samples[@selected].is_linked = is_linked
    :link_all(is_linked) => for edit sample in @samples { sample.is_linked = is_linked }
    :timber_name(timber, name) => @timber_names[Int(timber)] = name.trim()
    :add_sample => @add_sample()
    :remove_sample => @remove_sample()
    :compare(choices) => @compared = choices
    :level(level) => @level = level
    :wiggle(wiggle) => @shape.wiggle = wiggle
    :pull(year, amount) => @shape.pull(year, amount)
    :reshape(shape) => @shape = shape
    :paste(pasted) => (@pasted, @uses_pasted) = (pasted, true)
    :use_pasted(uses_pasted) => @uses_pasted = uses_pasted
    :start_over(fresh) => self = Survey { ..fresh, pasted: @pasted }
  }

  @compared = @compared.among(@samples)
}

spec fn surviving(chosen: Choice?, samples: [Sample]) -> Choice? {
  is_there = any sample in samples {
    chosen == some(Choice.sample(sample.letter))
      or (sample.is_linked and chosen == some(Choice.timber(sample.timber)))
  }

  if is_there { chosen } else { none }
}

spec fn edited(sample: Sample, change: Edit) -> Sample {
  match change {
    :name(name) => Sample { ..sample, name: name.trim() }
    :age(age) | :typed_age(age) => Sample { ..sample, age }
    :error(error) | :typed_error(error) => Sample { ..sample, error }
    :ring(ring) => Sample { ..sample, ring }
    :timber(timber) => Sample { ..sample, timber }
    :link(is_linked) => Sample { ..sample, is_linked }
    else => sample
  }
}

fn Survey.type_in(edit self, sample: Sample) {
  require sample.letter == @samples[@selected].letter

  if sample != @samples[@selected] { @has_typed_measurement = true }
  @samples[@selected] = sample
}

pub fn Survey.free_letter(self) -> Letter? {
  Letter.all.first_where(letter => not @samples.any(it => it.letter == letter))
}

// A new sample starts with the selected one's measurement, so that it's in view on any curve.
fn Survey.add_sample(edit self) {
  letter = @free_letter() else return
  (age, error) = (@samples[@selected].age, @samples[@selected].error)
  timber = @samples[@selected].timber
  innermost = @samples.map(it => Int(it.ring)).max() else 0
  @samples.push(Sample { letter, age, error, ring: min(innermost + 20, max_ring), timber })
  @selected = @samples.size - 1
}

// The last sample stays, since the chart always shows one.
fn Survey.remove_sample(edit self) {
  if @samples.size == 1 { return }
  removed = @selected
  @selected = min(removed, @samples.size - 2)
  _ = @samples.remove(removed)
}
