// Words the results for a writer.
import ./archive { Archive }
import ./diagnosis { Condition, Diagnosis, Explanation }
import ./events { EventId }
import ./playthroughs { Playthrough }
import ./scoring { Tally }
import ./timeline

const line_width = 100
const indent = "     "

pub fn summary(archive: Archive) -> Text {
  total = counted(archive.playthroughs.size, "playthrough")
  broken = archive.playthroughs.broken_count().with_commas()
  "{total}, {broken} broken, {counted(archive.bugs.size, "bug")}\n"
}

pub fn section(archive: Archive, diagnosis: Diagnosis) -> Text {
  heading = diagnosis.heading
  var text = "\n{archive.name(diagnosis.check)}: {tally_text(heading.total)}"
  if heading.unreached is some(count) { text.add(", {count.with_commas()} never reached it") }
  if heading.set_aside is some(count) { text.add(", {count.with_commas()} set aside") }
  text.add("\n")
  if heading.late_failures is some(count) {
    text.add("  Warning: a --without event came after {count.with_commas()} of these failures,")
    text.add(" so the comparison may be unfair.\n")
  }

  if heading.total.failing == 0 {
    text.add("\n{indent}No suspects: every failure was set aside.\n")
  }

  for index, explanation in diagnosis.explanations {
    text.add("\n{"{index + 1}.".pad_start(indent.size - 1)} ")
    text.add(explanation_text(archive, diagnosis, explanation))
  }

  if diagnosis.shortest is some(shortest) {
    reason = if heading.total.passing == 0 {
      "every playthrough fails, so there are none to compare with"
    } else {
      "nothing was found that makes this failure likelier"
    }

    text.add("\n{indent}No suspects: {reason}.\n")
    text.add(example_text(archive, shortest, diagnosis.check, []))
  }

  text
}

fn explanation_text(archive: Archive, diagnosis: Diagnosis, explanation: Explanation) -> Text {
  example = explanation.example
  (met, total) = (explanation.tally, diagnosis.heading.total)
  rest = Tally { failing: total.failing - met.failing, passing: total.passing - met.passing }

  // The conditions read best in the order that the example meets them. Unset flags are met at the
  // failure, and keep the order of their names.
  conditions = explanation.conditions.sorted_by(condition => {
    met_at = if is_unset(archive, condition.event) { diagnosis.check } else { condition.event }
    example.events.find(met_at) else panic("an example meets its conditions")
  })

  events = conditions.map(condition => condition.event)
  "{events.map(event => phrase(archive, event)).join(" and ")}\n"
    + "{indent}score {scoring.format(explanation.score)}: {tally_text(met)}"
    + " ({failure_rate(met)} fail, against {failure_rate(rest)} of the rest)\n"
    + conditions.map(condition => twins_text(archive, condition)).join("")
    + example_text(archive, example, diagnosis.check, events)
}

fn twins_text(archive: Archive, condition: Condition) -> Text {
  if condition.twins.is_empty() { return "" }
  "{indent}{archive.word(condition.event)} always comes with these, which are just as suspect:\n"
    + wrapped(condition.twins.map(twin => copy archive.word(twin)), "{indent}  ")
}

// Shows the route up to the failure, with the conditions in brackets.
fn example_text(
  archive: Archive,
  example: Playthrough,
  check: EventId,
  conditions: [EventId],
) -> Text {
  before = timeline.lead_up(example.events, check)
  var route = before.map(event => {
    if conditions.has(event) { "[{archive.word(event)}]" } else { copy archive.word(event) }
  })

  for event in conditions {
    if is_unset(archive, event) { route.push("[{archive.word(event)}]") }
  }

  route.push(archive.word(check))
  later = example.event_count - before.size - 1
  if later > 0 { route.push("(and {counted(later, "later event")})") }

  "{indent}shortest example: {example.id} (line {example.line}, {counted(example.passage_count, "passage")})\n"
    + wrapped(route, "{indent}  ")
}

// An item that's too long for any line gets one to itself.
fn wrapped(items: [Text], margin: Str) -> Text {
  var text = copy margin, column = margin.size
  for index, item in items {
    if index > 0 and column + 1 + item.char_count() > line_width {
      text.add("\n{margin}")
      column = margin.size
    } else if index > 0 {
      text.push(' ')
      column += 1
    }

    text.add(item)
    column += item.char_count()
  }

  text + "\n"
}

fn is_unset(archive: Archive, event: EventId) -> Bool { archive.kind(event) is :unset_flag }

fn phrase(archive: Archive, event: EventId) -> Text {
  "{archive.kind(event).verb} {archive.name(event)}"
}

fn tally_text(tally: Tally) -> Text {
  "{tally.failing.with_commas()} failing, {tally.passing.with_commas()} passing"
}

// Rounds to a tenth of a percent, but only says 0% or 100% when that's exact.
fn failure_rate(tally: Tally) -> Text {
  if tally.failing == 0 { return "0%" }
  if tally.passing == 0 { return "100%" }
  all = tally.failing + tally.passing
  match (1000 * tally.failing + all / 2) / all {
    0 => "under 0.1%"
    1000 => "over 99.9%"
    tenths => "{tenths / 10}.{tenths % 10}%"
  }
}

fn counted(count: Int, noun: Str) -> Text {
  "{count.with_commas()} {noun}{if count == 1 { "" } else { "s" }}"
}

test failure_rate {
  Tally { failing: 0, passing: 5 }    => "0%"
  Tally { failing: 1, passing: 9999 } => "under 0.1%"
  Tally { failing: 2, passing: 1 }    => "66.7%"
  Tally { failing: 9999, passing: 1 } => "over 99.9%"
  Tally { failing: 5, passing: 0 }    => "100%"
}

test "a long route is wrapped between its items" {
  (a, b) = ("a".repeat(48), "é".repeat(49))
  expect wrapped([a, b, "c", a.repeat(3), "d"], "  ") == "  {a} {b}\n  c\n  {a.repeat(3)}\n  d\n"
}
