// Joins a bug's best findings to their examples.
import ./archive { Archive }
import ./events { EventId }
import ./evidence { Evidence }
import ./findings { Width }
import ./playthroughs { Playthrough }
import ./scoring { Score, Tally }
import ./search
import ./timeline { Candidates }

pub data Condition { event: EventId, twins: List<EventId> }

pub data Explanation {
  conditions: List<Condition>,
  tally: Tally,
  score: Score,
  example: Playthrough,
}

// If there are no explanations, `shortest` shows the bug all the same.
pub data Diagnosis {
  check: EventId,
  total: Tally,
  explanations: List<Explanation>,
  shortest: Playthrough?,
}

pub fn diagnose(archive: Archive, check: EventId, top: Width, width: Width) -> Diagnosis {
  failing = archive.failing(check)
  evidence = Evidence.gather(archive, check, failing)
  candidates = Candidates.new(archive.playthroughs, failing)
  explanations = search.search(evidence, top, width).map(finding => {
    conditions = finding.conditions.map(id => {
      Condition { event: evidence.suspects[id].event, twins: evidence.suspects[id].twins }
    })

    example = example_of(archive, candidates, check, conditions.map(condition => condition.event))
    Explanation { conditions, tally: finding.tally, score: finding.score, example }
  })

  shortest = if explanations.is_empty() { example_of(archive, candidates, check, []) } else { none }
  Diagnosis { check, total: evidence.total, explanations, shortest }
}

fn example_of(
  archive: Archive,
  candidates: Candidates,
  check: EventId,
  conditions: [EventId],
) -> Playthrough {
  row = candidates.shortest_example(check, conditions)
    else panic("the bitmaps counted a failing playthrough that meets these conditions")
  archive.playthroughs.get(row)
}
