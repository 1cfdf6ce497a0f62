// Words the results for a writer.
import ./archive { Archive, Bug }

pub fn summary(archive: Archive, bug_count: Size) -> Text {
  playthroughs = counted(archive.playthrough_count, "playthrough")
  "{playthroughs}, {archive.broken.size.with_commas()} broken, {counted(bug_count, "bug")}\n"
}

pub fn section(archive: Archive, bug: Bug) -> Text {
  passing = archive.playthrough_count - bug.failing.size
  "\n{archive.name(bug.check)}: {bug.failing.size.with_commas()} failing, {passing.with_commas()} passing\n"
}

fn counted(count: Int, noun: Str) -> Text {
  "{count.with_commas()} {noun}{if count == 1 { "" } else { "s" }}"
}
