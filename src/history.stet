// The steps that can be undone and redone. The present study is its caller's.
import ./step { Step }
import ./study { Study }

// `study` is what undoing the step gives, or once it's undone, what redoing it gives.
data Entry { step: Step, study: Study }

// The next step to undo, and the next to redo, are each at the end. The entries are frozen because
// the interface's state is copied at every key.
pub type History { past: List<Frozen<Entry>> = [], undone: List<Frozen<Entry>> = [] }

pub fn History.new() -> History { History {} }

// The studies that undo and redo can reach, from the oldest on, and the present one's position.
pub spec data Timeline { studies: [Study], at: Int }

pub spec fn History.timeline(self, present: Study) -> Timeline {
  Timeline {
    studies: @past.map(entry => entry.study)
      + [present]
      + @undone.reversed().map(entry => entry.study),
    at: @past.size,
  }
}

// A new step keeps those before it, and leaves nothing to redo.
pub spec fn Timeline.branched(self, edited: Study) -> Timeline {
  Timeline { studies: @studies[..=@at] + [edited], at: @at + 1 }
}

// One step back or forward along the same studies, unless that's past the end.
pub spec fn Timeline.moved(self, steps: Int) -> Timeline {
  if 0 <= @at + steps < @studies.size { Timeline { ..self, at: @at + steps } } else { self }
}

// Makes `edited` the present study, by a step that can be undone.
pub fn History.record(edit self, edit present: Study, take edited: Study, take step: Step) {
  claim @timeline(present) == (old self).timeline(old present).branched(old edited)

  @past.push(Frozen.of(Entry { step, study: replace(edit present, edited) }))
  @undone.clear()
}

// Returns the step that it took back, or none if there's none left.
pub fn History.undo(edit self, edit present: Study) -> Step? {
  claim @timeline(present) == (old self).timeline(old present).moved(-1)

  entry = try @past.pop()
  @undone.push(Frozen.of(Entry { step: entry.step, study: replace(edit present, entry.study) }))
  entry.step
}

// Returns the step that it took again, or none if there's none left.
pub fn History.redo(edit self, edit present: Study) -> Step? {
  claim @timeline(present) == (old self).timeline(old present).moved(1)

  entry = try @undone.pop()
  @past.push(Frozen.of(Entry { step: entry.step, study: replace(edit present, entry.study) }))
  entry.step
}
