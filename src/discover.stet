// Proposes rules, in two to four passes over the snapshots, and more to follow leads. Nothing here
// has to be right for a patch to be exact or for its rules to pay, since the encoder checks
// whatever it's given.
import ./appraise { Nominee, Prospect, appraise, proposed_rules }
import ./assemble { Share }
import ./ballots { Ballots, Canvasser }
import ./comparison { Comparison }
import ./leads { Focus, Lead }
import ./pairing { Part }
import ./passes { Weighted, sweep_parts }
import ./shortcut { ReadyPatch, Scribe, Shortcut }
import ./shortlist { Shortlist }
import ./spans { Cutter }
import ./survey { Candidate, Survey, nominate }

// This bounds the memory. What it leaves out is sent as edits.
const max_candidates = 1 << 16

// `prospects` has the best first. If there are none, `patch` may have all the steps of the patch.
pub data Proposal { prospects: List<Prospect>, patch: ReadyPatch? }

// Fails if the keys don't rise.
pub fn propose_rules(comparison: Comparison) -> Proposal {
  Findings { candidates, patch } = take find_candidates(comparison, none)
  prospects = rank(comparison, candidates, [])
  Proposal { patch: if prospects.is_empty() { patch } else { none }, prospects }
}

// One core's state. Only the first survey has a scribe.
type Surveyor { canvasser: Canvasser, scribe: Scribe? }

// One span's result.
type Returns { ballots: Ballots, share: Share? }

Returns is Weighted {
  fn weight(self) -> Int { @ballots.weight() + (@share?.weight() else 0) }
}

fn Surveyor.add_part(edit self, part: Part, focus: Focus?) {
  @canvasser.add_part(part, focus)
  if edit @scribe is some(scribe) { scribe.add_part(part) }
}

fn Surveyor.finish_span(edit self) -> Returns {
  share = if edit @scribe is some(scribe) { scribe.finish_span() } else { none }
  Returns { ballots: @canvasser.finish_span(), share }
}

type Progress { survey: Survey, shortcut: Shortcut }

// `patch` is the one with no rules, if the shortcut made it.
data Findings { candidates: List<Candidate>, patch: ReadyPatch? }

// The first survey has no `focus`. It also fails if the keys don't rise, and tries the shortcut.
fn find_candidates(comparison: Comparison, focus: Focus?) -> Findings {
  is_first = focus is none
  var cutter = Cutter(comparison)
  (progress, surveyors) = sweep_parts(
    comparison,
    edit cutter,
    :whole(if is_first { :unchecked } else { :known_to_rise }),
    () => Surveyor { canvasser: Canvasser(), scribe: if is_first { Scribe() } else { none } },
    (edit surveyor, part) => surveyor.add_part(part, focus),
    (edit surveyor) => surveyor.finish_span(),
    Progress {
      survey: Survey(min(comparison.new_size(), max_candidates), salt: u64(focus?.round else 0)),
      shortcut: Shortcut(comparison.patch_header()),
    },
    (edit so_far, take returns) => {
      so_far.survey.add(comparison, returns.ballots)
      so_far.shortcut.add(returns.share)
    },
  )

  Progress { survey, shortcut } = take progress
  candidates = survey.finish(comparison, column => {
    surveyors.map(surveyor => surveyor.canvasser.largest_edit(column)).max() else 0
  })

  Findings { candidates, patch: take shortcut.patch }
}

// Surveys the leads' columns again, and returns what that finds, together with what was known.
// `round` counts these further surveys from 1.
pub fn follow(
  comparison: Comparison,
  leads: [Lead],
  round: Int,
  take known: List<Prospect>,
) -> List<Prospect> {
  var candidates = find_candidates(comparison, Focus(leads, round)).candidates, prospects = known
  look_closely(comparison, shortlist.recruits(candidates, leads), edit prospects)
  appraised = Set.of(proposed_rules(prospects))
  candidates.retain(candidate => not appraised.has(candidate.rule))
  rank(comparison, candidates, prospects)
}

// Returns what was known, and the candidates that would save anything, with the best first.
fn rank(
  comparison: Comparison,
  take candidates: List<Candidate>,
  take known: List<Prospect>,
) -> List<Prospect> {
  doubtful = Shortlist(candidates)
  var prospects = known
  look_roughly(comparison, candidates, edit prospects)
  look_closely(comparison, doubtful.pick(prospects), edit prospects)
  look_closely(comparison, shortlist.rivals(prospects), edit prospects)
  prospects.sort_by(prospect => -prospect.saving)
  prospects.truncate(max_candidates)
  prospects
}

fn look_roughly(
  comparison: Comparison,
  take candidates: List<Candidate>,
  edit prospects: List<Prospect>,
) {
  var nominees = List<Nominee>()
  nominees.reserve_exact(candidates.size)
  for candidate in take candidates { nominees.push(nominate(candidate)) }
  prospects.append(appraise(comparison, nominees, :rough))
}

// If a nominee would save anything, this estimate replaces any earlier one.
fn look_closely(
  comparison: Comparison,
  take nominees: List<Nominee>,
  edit prospects: List<Prospect>,
) {
  if nominees.is_empty() { return }
  revised = appraise(comparison, nominees, :close)
  revised_rules = Set.of(proposed_rules(revised))
  prospects.retain(prospect => not revised_rules.has(prospect.rule))
  prospects.append(revised)
}
