// Searches for rules. Nothing here has to be right for a patch to be exact or for its rules to pay,
// since the encoder checks whatever it's given.
//
// The whole search goes in this order, with the module for each step in brackets:
//
// 1. In a survey, each changed field votes for the rules that would explain it. A rule that keeps
//    more than one vote is a *candidate*. Only its votes are known, and most are wrong. [canvass]
// 2. Each candidate gets a rough look, which counts the fields that it explains and the records
//    that it misses. One that would save something by itself is a *prospect*. A rule that's up for
//    a look, of either kind, is a *nominee*. [appraise]
// 3. A few that may have been underrated get a close look, which is slower. A *runner-up* is a
//    candidate with many votes. A *scout* may have few, but stands for a whole *family*, which is
//    the rules that change one column and test one column. It has to be exact. [shortlist]
// 4. A prospect that raises both bare and quoted numbers gets a close look, and so does its
//    *rival*, which raises only the bare ones. [shortlist]
// 5. The prospects go into a patch, best first, and those that don't pay are dropped. On most days
//    that patch is saved, and the search ends. [diff]
// 6. If one family would do better than that patch's rules, the prospects are tried again, a family
//    at a time. [improve]
// 7. A *lead* is a family that might do better if it had rules that the survey missed. A further
//    survey is steered to those, and its likeliest for the leads, the *recruits*, get a close look.
//    The search then goes back to step 2, and in the end the smallest patch is saved. [improve]
//
// `propose_rules` takes steps 1 to 4. `follow` makes step 7's survey, and takes steps 2 to 4 again.
import ./appraise { Nominee, Prospect, appraise, proposed_rules }
import ./canvass { Findings, find_candidates, max_candidates }
import ./comparison { Comparison }
import ./leads { Focus, Lead }
import ./shortcut { ReadyPatch }
import ./shortlist { Shortlist }
import ./survey { Candidate, nominate }

// `prospects` has the best first. If there are none, `patch` may have all the steps of the patch.
pub data Proposal { prospects: List<Prospect>, patch: ReadyPatch? }

// Fails if the keys don't rise.
pub fn propose_rules(comparison: Comparison) -> Proposal {
  Findings { candidates, patch } = take find_candidates(comparison, none)
  prospects = rank(comparison, candidates, [])
  Proposal { patch: if prospects.is_empty() { patch } else { none }, prospects }
}

// Surveys the leads' columns again, and returns what that finds, together with what was known.
// `round` counts these further surveys from 1.
pub fn follow(
  comparison: Comparison,
  leads: [Lead],
  round: Int,
  take known: List<Prospect>,
) -> List<Prospect> {
  var candidates = find_candidates(comparison, Focus(leads, round)).candidates, prospects = known
  look_closely(comparison, shortlist.recruits(candidates, leads), edit prospects)
  appraised = Set.of(proposed_rules(prospects))
  candidates.retain(candidate => not appraised.has(candidate.rule))
  rank(comparison, candidates, prospects)
}

// Returns what was known, and the candidates that would save anything, with the best first.
fn rank(
  comparison: Comparison,
  take candidates: List<Candidate>,
  take known: List<Prospect>,
) -> List<Prospect> {
  doubtful = Shortlist(candidates)
  var prospects = known
  look_roughly(comparison, candidates, edit prospects)
  look_closely(comparison, doubtful.pick(prospects), edit prospects)
  look_closely(comparison, shortlist.rivals(prospects), edit prospects)
  prospects.sort_by(prospect => -prospect.saving)
  prospects.truncate(max_candidates)
  prospects
}

fn look_roughly(
  comparison: Comparison,
  take candidates: List<Candidate>,
  edit prospects: List<Prospect>,
) {
  var nominees = List<Nominee>()
  nominees.reserve_exact(candidates.size)
  for candidate in take candidates { nominees.push(nominate(candidate)) }
  prospects.append(appraise(comparison, nominees, :rough))
}

// If a nominee would save anything, this estimate replaces any earlier one.
fn look_closely(
  comparison: Comparison,
  take nominees: List<Nominee>,
  edit prospects: List<Prospect>,
) {
  if nominees.is_empty() { return }
  revised = appraise(comparison, nominees, :close)
  revised_rules = Set.of(proposed_rules(revised))
  prospects.retain(prospect => not revised_rules.has(prospect.rule))
  prospects.append(revised)
}
