// Experiments to try. Each one starts from the example's samples on the practice curve.
import ./choice { Choice, Choices }
import ./sample { Sample }
import ./survey { Edit, Survey }
import ./timber { Timber }

pub table Lesson | title: Str {
  wiggle         | "Three answers"
  blur           | "A rougher result"
  plateau        | "Precise but vague"
  slope          | "A lucky sample"
  straight       | "No wiggles"
  rings          | "Count the rings"
  order          | "Which came first?"
}

pub table story(lesson: Lesson) -> Str {
  :wiggle   => "The air's radiocarbon rose and fell, so wood from three different centuries measures the same today. Drag the round handle up to the wiggle's crest, and two of the ranges merge."
  :blur     => "A rougher measurement blurs the three answers into one long one. Drag a ± handle toward the center, and watch it break apart again."
  :plateau  => "This result is as precise as ever, but it lands where the curve is flat. Shrink its uncertainty to ± 1, and it still spans more than 150 years."
  :slope    => "The same ± 15 lands on a steep stretch, and gives just 23 years. Drag it down toward the plateau, and watch the date spread."
  :straight => "If the curve were straight, one measurement would always give one range. Turn the wiggle size up, and watch the range split."
  :rings    => "Three samples from one roof beam are a counted number of rings apart. Point along the chart to slide them together: only one place puts all three on the curve."
  :order    => "Further down the page, A is compared with B, and either could be the older. But they come from one beam: link them by their tree rings, and the rings settle it."
}

pub fn Lesson.survey(self) -> Survey {
  var start = Survey.example()
  if @change() is some(change) { start.apply(change) }
  start
}

fn Lesson.change(self) -> Edit? {
  match self {
    :wiggle => none
    :blur => Edit.error(65)
    :plateau => Edit.age(2455)
    :slope => Edit.age(2600)
    :straight => Edit.wiggle(0)
    :rings => Edit.link_all(true)
    :order => Edit.compare(Choices { first: Choice.sample(:a), second: Choice.sample(:b) })
  }
}

// The stories invite moving the first measurement by its handles, linking, comparing and changing
// the wiggles' size, so those are only play. Any other change to the samples, the timbers or the
// practice curve is work, and so is that measurement while a pasted curve is in use.
pub fn would_lose_work(current: Survey) -> Bool {
  // Unasked, an experiment never takes a sample, a name, a ring count, a choice of timber or a bend
  // of the curve. The only measurement that it may take is the first, and only while the practice
  // curve is in use, though it may have been dragged on a pasted one.
  spec fresh = Survey.example()
  claim result
    or (current.samples.size == fresh.samples.size
      and current.shape.pulls == fresh.shape.pulls
      and every i, mine in current.samples {
        given = fresh.samples[i]
        (mine.name, mine.ring, mine.timber) == (given.name, given.ring, Timber.one)
          and ((mine.age, mine.error) == (given.age, given.error)
            or (i == 0 and not current.uses_pasted))
      })

  // Nor does it take a measurement that was typed, even one that has been dragged since.
  claim result or not current.has_typed_measurement

  // Nor a timber's name, even if the timber is empty.
  claim result or every name in current.timber_names { name == "" }

  var played = Survey.example()
  if not current.uses_pasted {
    played.samples[0].age = current.samples[0].age
    played.samples[0].error = current.samples[0].error
  }

  current.has_typed_measurement
    or current.samples.map(it => Sample { ..it, is_linked: false }) != played.samples
    or current.timber_names != played.timber_names
    or current.shape.pulls != played.shape.pulls
}
