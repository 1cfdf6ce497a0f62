// The things that can happen in a playthrough, and the numbers that stand for them.

pub table Kind | sign: u8 | verb: Str {
  passage      | '@'      | "visited"
  flag         | '+'      | "set"
  failed_check | '!'      | "failed"
}

pub fn Kind.of_sign(sign: u8) -> Kind? { Kind.all.first_where(kind => kind.sign == sign) }

// An event's position in a Vocabulary.
pub type EventId = u32

// Gives each distinct word of a log a number, in the order that they were first seen.
pub type Vocabulary { ids: Map<List<u8>, EventId>, words: List<List<u8>> }

pub fn Vocabulary.new() -> Vocabulary { Vocabulary { ids: Map(), words: [] } }

pub fn Vocabulary.size(self) -> Size { @words.size }

pub fn Vocabulary.word(self, id: EventId) -> [u8] { @words[id] }

// Returns the word's number. A new word gets the next one.
pub fn Vocabulary.add(edit self, word: [u8]) -> EventId {
  if @ids.get(word) is some(id) { return id }
  id = u32(@words.size)
  @ids[copy word] = id
  @words.push(copy word)
  id
}
