// Joins a bug's best findings to their examples.
import ./archive { Archive, Bug }
import ./events { EventId }
import ./evidence { Evidence }
import ./scoring { Score, Tally }
import ./search { Width }
import ./timeline

pub data Condition { event: EventId, twins: List<EventId> }

// An example is a position in the archive's broken playthroughs.
pub data Explanation { conditions: List<Condition>, tally: Tally, score: Score, example: Size }

// `shortest` shows the bug, whatever its cause.
pub data Diagnosis { check: EventId, total: Tally, shortest: Size, explanations: List<Explanation> }

pub fn diagnose(archive: Archive, bug: Bug, top: Int, width: Width) -> Diagnosis {
  evidence = Evidence.gather(archive, bug)
  explanations = search.search(evidence, width).first_items(top).map(finding => {
    conditions = finding.conditions.map(id => {
      Condition { event: evidence.suspects[id].event, twins: evidence.suspects[id].twins }
    })

    example = example_of(archive, bug, conditions.map(condition => condition.event))
    Explanation { conditions, tally: finding.tally, score: finding.score, example }
  })

  Diagnosis {
    check: bug.check,
    total: evidence.total,
    shortest: example_of(archive, bug, []),
    explanations,
  }
}

fn example_of(archive: Archive, bug: Bug, conditions: [EventId]) -> Size {
  // allow(slow-guard): checking the positions costs less than the search that follows.
  timeline.shortest_example(archive.broken, bug.failing, bug.check, conditions)
    else panic("the bitmaps counted a failing playthrough that meets these conditions")
}
