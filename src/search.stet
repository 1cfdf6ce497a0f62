// A beam search: it scores every suspect, adds a second condition to the strongest of them, and
// adds a third to the strongest pairs.
import ./evidence { Evidence, Group, SuspectId }
import ./scoring { Score, Tally }

// Counting is limited by memory, so each bitmap that's fetched is tried with this many seeds.
// Their masks are all held at once, so a wider beam goes in several bundles.
const bundle_size = 64

// How many findings of each size are kept, and then extended.
pub type Width = Int where it >= 1

// The conditions are in rising order, so that a combination is written in only one way.
pub data Finding { conditions: List<SuspectId>, tally: Tally, score: Score }

// Returns the findings that raise the risk of failure, with the best first.
pub fn search(evidence: Evidence, width: Width) -> List<Finding> {
  var singles = List<Finding>()
  for id, suspect in evidence.suspects {
    score = scoring.score(suspect.tally, evidence.total)
    singles.push(Finding { conditions: [id], tally: suspect.tally, score })
  }

  singles.sort_with(ranks_before)
  pairs = extend(evidence, singles.first_items(width), singles, width)
  triples = extend(evidence, pairs, singles, width)

  var findings = singles + pairs + triples
  findings.retain(finding => scoring.raises_risk(finding.tally, evidence.total))
  findings.sort_with(ranks_before)
  findings
}

// Returns the best combinations of a seed and one more condition, among those that score higher
// than every smaller part of themselves. The order of the loops doesn't change the result. But
// trying the strongest first fills the shortlist with high scores, so most later counts stop early.
fn extend(
  evidence: Evidence,
  findings: [Finding],
  singles: [Finding],
  width: Width,
) -> List<Finding> {
  var shortlist = Shortlist { width }
  for bundle in findings.filter(finding => finding.score < scoring.perfect).chunks(bundle_size) {
    seeds = bundle.map(finding => Seed.new(evidence, finding))
    for single in singles {
      for seed in seeds {
        if seed.improved_by(evidence, single, shortlist.lowest_useful_score()) is some(finding) {
          shortlist.offer(finding)
        }
      }
    }
  }

  shortlist.best
}

// A single or a pair that's being extended. A pair also has a group for each of its conditions.
type Seed { finding: Finding, group: Group, halves: List<Group> }

fn Seed.new(evidence: Evidence, finding: Finding) -> Seed {
  halves = if finding.conditions.size == 2 { finding.conditions[..] } else { [] }
  Seed {
    finding,
    group: evidence.group(finding.conditions),
    halves: halves.map(condition => evidence.group([condition])),
  }
}

// Adds the single's condition, if the result scores at least `lowest` and beats all of its parts.
fn Seed.improved_by(self, evidence: Evidence, single: Finding, lowest: Score) -> Finding? {
  extra = single.conditions[0]
  if @finding.conditions.has(extra) { return none }

  needed = max(max(@finding.score, single.score) + 1, lowest)
  tally = try evidence.tally_reaching(@group, extra, needed)
  score = scoring.score(tally, evidence.total)

  // A pair already beats its halves, which leaves the two pairs that they make with `extra`.
  if @halves.any(half => evidence.tally_reaching(half, extra, score) is not none) { return none }
  Finding { conditions: (@finding.conditions + [extra]).sorted(), tally, score }
}

fn ranks_before(a: Finding, b: Finding) -> Bool { a.rank_key() < b.rank_key() }

fn Finding.rank_key(self) -> (Int, Int, Int, Int, [SuspectId]) {
  (-@score, @conditions.size, -@tally.failing, @tally.passing, @conditions[..])
}

// The best distinct findings that it has been offered, in order.
type Shortlist { width: Width, best: List<Finding> = [] }

// A finding with just this score can still get in, by a tie-break.
fn Shortlist.lowest_useful_score(self) -> Score {
  if @best.size < @width { 0 } else { @best[@best.size - 1].score }
}

fn Shortlist.offer(edit self, take finding: Finding) {
  place = @best.partition_point(kept => ranks_before(kept, finding))
  if @best.get(place) is some(kept) and kept.conditions == finding.conditions { return }
  @best.insert(place, finding)
  @best.truncate(@width)
}
