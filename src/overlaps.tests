import ./model
import ./samples { archive_of, random_log }

test "the table matches a plain scan, over several blocks" {
  log = random_log(5, each(0, 30, 4500))
  archive = archive_of(log)
  runs = model.runs_of(log)
  for a in 0..u32(archive.event_count()) {
    if archive.kind(a) is :failed_check { continue }
    with_a = runs.filter(run => run.words.has(archive.word(a)))
    for b in 0..u32(archive.event_count()) {
      expect archive.overlaps.get(a, b) == with_a.count(run => run.words.has(archive.word(b)))
    }
  }
}

test "only the commonest events are in the table" {
  lines = List.filled_by(20, size => "r !bug {List.filled_by(size, n => "@{n}").join(" ")}")
  archive = archive_of(lines.join("\n"))
  events = List.filled_by(archive.event_count(), event => u32(event))
  known = events[1..].filter(event => archive.overlaps.get(event, 0) is not none)
  expect Set.of(known.map(event => archive.word(event)))
    == Set.of(lines[events_per_bug].words().list()[2..])
}

test "two checks have no cell" {
  archive = archive_of("r @a !x !y !z\nr +b !x !y")
  expect archive.overlaps.get(archive.bugs[each(0..3)], archive.bugs[each(0..3)]) is none
}
