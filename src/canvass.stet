// Runs a survey over both snapshots. Each core prepares ballots, and one tally takes them in order.
import ./assemble { Share }
import ./ballots { Ballots, Canvasser }
import ./comparison { Comparison }
import ./leads { Focus }
import ./pairing { Part }
import ./passes { Weighted, sweep_parts }
import ./shortcut { ReadyPatch, Scribe, Shortcut }
import ./spans { Cutter }
import ./survey { Candidate, Survey }

// This bounds the memory. What it leaves out is sent as edits.
pub const max_candidates = 1 << 16

// One core's state. Only the first survey has a scribe.
type Surveyor { canvasser: Canvasser, scribe: Scribe? }

// One span's result.
type Returns { ballots: Ballots, share: Share? }

Returns is Weighted {
  fn weight(self) -> Int { @ballots.weight() + (@share?.weight() else 0) }
}

fn Surveyor.add_part(edit self, part: Part, focus: Focus?) {
  @canvasser.add_part(part, focus)
  if edit @scribe is some(scribe) { scribe.add_part(part) }
}

fn Surveyor.finish_span(edit self) -> Returns {
  share = if edit @scribe is some(scribe) { scribe.finish_span() } else { none }
  Returns { ballots: @canvasser.finish_span(), share }
}

type Progress { survey: Survey, shortcut: Shortcut }

// `patch` is the one with no rules, if the shortcut made it.
pub data Findings { candidates: List<Candidate>, patch: ReadyPatch? }

// The first survey has no `focus`. It also fails if the keys don't rise, and tries the shortcut.
pub fn find_candidates(comparison: Comparison, focus: Focus?) -> Findings {
  is_first = focus is none
  var cutter = Cutter(comparison)
  (progress, surveyors) = sweep_parts(
    comparison,
    edit cutter,
    :whole(if is_first { :unchecked } else { :known_to_rise }),
    () => Surveyor { canvasser: Canvasser(), scribe: if is_first { Scribe() } else { none } },
    (edit surveyor, part) => surveyor.add_part(part, focus),
    (edit surveyor) => surveyor.finish_span(),
    Progress {
      survey: Survey(min(comparison.new_size(), max_candidates), salt: u64(focus?.round else 0)),
      shortcut: Shortcut(comparison.patch_header()),
    },
    (edit so_far, take returns) => {
      so_far.survey.add(comparison, returns.ballots)
      so_far.shortcut.add(returns.share)
    },
  )

  Progress { survey, shortcut } = take progress
  candidates = survey.finish(comparison, column => {
    surveyors.map(surveyor => surveyor.canvasser.largest_edit(column)).max() else 0
  })

  Findings { candidates, patch: take shortcut.patch }
}
