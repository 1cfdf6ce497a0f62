// Learns the runs of words that keep coming together in a log, such as a scene's passages and its
// flag. Such a *phrase* is recognized by one vector compare, and is stored as one number.
//
// What's learned only decides where a line is cut into phrases, and never which events it has.
import masks
import ./events { EventId, Kind, Vocabulary }
import ./playthroughs { Book }
import ./syntax { blanks, separators }

pub type PhraseId = u32

// A phrase's bytes, with the blank that follows each of its words, and then zeros. Text is compared
// a whole pattern at a time, so this many bytes of padding have to follow its last line break.
pub const pattern_bytes = 64
pub type Pattern = [u8; pattern_bytes]

// A phrase earns 1 when it's used, and pays when its first word is followed by something else. If
// it runs out of credit, it gives way to the phrase that lacks its last word.
const mismatch_cost = 8
const starting_credit = 48
const most_credit = 1024

// `size` counts the bytes of the pattern. A word that's too long for one is a phrase by itself.
pub type Phrase {
  pub readonly size: Size,
  pub readonly is_check: Bool = false,
  pub readonly is_failure: Bool = false,
  pub readonly event_count: u8,
  pub readonly passage_count: u8,
  credit: i16 = starting_credit,
  shorter: PhraseId? = none,
}

// expected[event] is the longest phrase that's looked for when that event comes next.
pub type Phrasebook {
  pub readonly vocabulary: Vocabulary,
  pub readonly phrases: List<Phrase> = [],
  pub readonly patterns: List<Pattern> = [],
  pub readonly contents: Book = Book {},
  expected: List<PhraseId?> = [],
}

pub fn Phrasebook.new() -> Phrasebook { Phrasebook { vocabulary: Vocabulary.new() } }

// `found` is as much of `expected` as the text has.
pub data Reading { found: PhraseId, expected: PhraseId }

// Reads a phrase from the start of the text, whose first word has `word_size` bytes. Returns none
// if that word isn't a valid event.
pub simd fn Phrasebook.read(edit self, text: [u8], word_size: Size) -> Reading? {
  require text.size >= pattern_bytes

  event = @vocabulary.add(text[..word_size])
  expected = (@expected.get(event) else none) else try @learn(text, event)
  var found = expected
  while @phrases[found].event_count > 1 and not @is_at_start(found, text) {
    found = @without_last_word(found)
  }

  if found == expected { return Reading { found, expected } }
  @phrases[expected].credit -= mismatch_cost
  if @phrases[expected].credit > 0 { return Reading { found, expected } }

  shorter = @without_last_word(expected)
  @expected[event] = shorter
  Reading { found, expected: shorter }
}

pub fn Phrasebook.credit(edit self, id: PhraseId, uses: u8) {
  @phrases[id].credit = min(@phrases[id].credit + uses, most_credit)
}

// Returns a bit for each byte of the window that isn't the pattern's.
pub inline fn differences(window: [u8], pattern: Pattern) -> u64 {
  require window.size == pattern_bytes

  // Working on a row of 64 bytes is what gets the caller a version for AVX-512.
  var row: Pattern = [0; pattern_bytes]
  for k in 0..pattern_bytes { row[k] = window[k] }
  masks.bitmask_x64(k => row[k] != pattern[k])
}

// Whether the text begins with a phrase that fits its pattern. Any separator may end the last word.
pub inline fn Phrasebook.is_at_start(self, id: PhraseId, text: [u8]) -> Bool {
  end = @phrases[id].size - 1
  agreed = masks.first_set_bit(differences(text[..pattern_bytes], @patterns[id]))
  agreed >= end and separators.has(text[end])
}

// Makes a phrase of as many of the text's first words as fit, in the hope that they always follow
// each other. A check stays by itself, so that what came before it is made of whole phrases.
fn Phrasebook.learn(edit self, text: [u8], first: EventId) -> PhraseId? {
  var phrase = Phrase { size: 0, event_count: 0, passage_count: 0 }
  loop {
    rest = text[phrase.size..]
    word = rest[..rest.find_in_or_end(separators)]
    if word.is_empty() or syntax.event_problem(word) is not none { break }

    is_failure = word[0] == Kind.failed_check.sign
    is_check = is_failure or word[0] == Kind.passed_check.sign
    if phrase.size > 0 and (is_check or phrase.size + word.size >= pattern_bytes) { break }
    @contents.events.push(@vocabulary.add(word))
    phrase.size += word.size + 1
    phrase.is_check = is_check
    phrase.is_failure = is_failure
    phrase.event_count += 1
    phrase.passage_count += u8(Int(word[0] == Kind.passage.sign))
    if is_check or not blanks.has(rest[word.size]) { break }
  }

  if phrase.size == 0 { return none }
  id = @add(phrase, text)
  @expected.grow_to(Int(first) + 1, none)
  @expected[first] = id
  id
}

fn Phrasebook.without_last_word(edit self, id: PhraseId) -> PhraseId {
  longer = @phrases[id]
  if longer.shorter is some(known) { return known }

  events = @contents.events_of(id).list()
  @contents.events.extend(events[..events.size - 1])
  last = @vocabulary.word(events[events.size - 1])
  phrase = Phrase {
    size: longer.size - last.size - 1,
    event_count: longer.event_count - 1,
    passage_count: longer.passage_count - u8(Int(last[0] == Kind.passage.sign)),
  }

  pattern = @patterns[id]
  shorter = @add(phrase, pattern)
  @phrases[id].shorter = shorter
  shorter
}

// The phrase's events have just been put at the end of `contents`.
//
// A pattern never holds a line break, so text that matches all of one can't leave its line.
fn Phrasebook.add(edit self, phrase: Phrase, text: [u8]) -> PhraseId {
  var pattern: Pattern = [0; pattern_bytes]
  for k, byte in text[..min(phrase.size, pattern_bytes)] { pattern[k] = byte }
  if phrase.size <= pattern_bytes and pattern[phrase.size - 1] is '\r' | '\n' {
    pattern[phrase.size - 1] = ' '
  }

  @phrases.push(phrase)
  @patterns.push(pattern)
  @contents.bounds.push(@contents.events.size)
  u32(@phrases.size - 1)
}
