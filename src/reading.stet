// Decides which of a survey's steps are passed over before an edge is looked for. In order:
// 1. A soft shadow's steps are left out.
// 2. If what's left has a JPEG's marks, faint steps beside bold paint are left out too.
// 3. If those two have made holes in a soft edge, it keeps whatever is in line with its bold steps.

import ./ringing { Marks }
import ./shadow { without_shadows }
import ./soft { has_soft_edge, with_soft_edge }
import ./steps { Walk }
import ./survey { Survey }

// A walk for each of the survey's profiles. A change that's under `threshold` may be missing from
// them. That's the survey's own threshold, unless a JPEG's marks called for a higher one.
pub data Reading { survey: read Survey, walks: List<Walk>, threshold: F64 }
  where walks.size == survey.profiles.size

// Returns the steps that could be on the canvas's edge.
pub fn read_side(survey: Survey) -> Reading {
  (threshold, span) = (survey.threshold, F64(survey.span))
  peaks = survey.peaks(threshold)
  all = survey.walks(peaks)
  unshaded = Reading { survey, walks: survey.walks(peaks.map(without_shadows)), threshold }
  kept = unshaded.without_marks()
  if not has_soft_edge(all, kept.walks, span) { return kept }

  // The edge has its faintest steps, so this has the survey's threshold. A higher one would start a
  // search for a faint border, which averages the dots away.
  Reading { survey, walks: with_soft_edge(all, kept.walks, span), threshold }
}

// Returns the steps of at least `threshold`, apart from a shadow's.
pub fn Reading.unshaded(survey: Survey, threshold: F64) -> Reading {
  claim result.walks.size == survey.profiles.size

  Reading { survey, walks: survey.walks(survey.peaks(threshold).map(without_shadows)), threshold }
}

// Each walk that may have a mark is replaced by one that's read at a threshold above the marks.
pub fn Reading.without_marks(take self) -> Reading {
  marks = Marks.on(@walks, @survey) else return self
  var bolder = Reading.unshaded(@survey, max(@threshold, marks.contrast))
  for at, walk in @walks {
    if not marks.may_be_on[at] { bolder.walks[at] = walk }
  }

  bolder
}

// Returns how far a color can be from the floor's usual one, and still be bare floor.
pub fn Reading.floor_leeway(self) -> F64 { max(@threshold, @survey.grain_leeway()) }
