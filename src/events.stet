// The things that can happen in a playthrough, and the numbers that stand for them.

// An unset flag is a condition that the report can name, and is never in a log.
pub table Kind | sign: u8 | verb: Str     | is_check: Bool {
  passage      | '@'      | "visited"     | false
  flag         | '+'      | "set"         | false
  failed_check | '!'      | "failed"      | true
  passed_check | '='      | "passed"      | true
  unset_flag   | '~'      | "did not set" | false
}

pub fn Kind.of_sign(sign: u8) -> Kind? { Kind.all.first_where(kind => kind.sign == sign) }

// An event's position in a Vocabulary.
pub type EventId = u32

// Says which flag each unset flag is about, as `~ring` is about `+ring`.
pub data UnsetFlags { flags: List<EventId?> = [] }

// Returns none if the event isn't an unset flag.
pub inline fn UnsetFlags.flag_of(self, event: Int) -> EventId? { @flags.get(event) else none }

// Adds an unset flag for each of the vocabulary's flags.
pub fn add_unset_flags(edit vocabulary: Vocabulary) -> UnsetFlags {
  var flags = List<EventId?>.filled(vocabulary.size(), none)
  for event in 0..u32(flags.size) {
    if vocabulary.kind(event) is not :flag { continue }
    unset = vocabulary.add(concat([[Kind.unset_flag.sign], vocabulary.word(event)[1..]]))
    flags.grow_to(vocabulary.size(), none)
    flags[unset] = event
  }

  UnsetFlags { flags }
}

// Gives each distinct word of a log a number, in the order that they were first seen.
//
// A word is looked up whenever no lane guesses it, so the table is made for short words. It hashes
// and compares them as four numbers, with no loop over their bytes. A slot has one more than a
// word's number, or 0 if it's empty. There's a power of two of them, and most are empty.
pub type Vocabulary { slots: List<u32>, entries: List<Entry>, bytes: List<u8> }

type Entry { digest: Digest, start: Size, size: Size }

// With its size, this identifies a word of up to digest_bytes.
type Digest = [u64; 4]
const digest_bytes = 32

const initial_slots = 1024
const slots_per_word = 4

pub fn Vocabulary.new() -> Vocabulary {
  Vocabulary { slots: List.filled(initial_slots, 0), entries: [], bytes: [] }
}

pub fn Vocabulary.size(self) -> Size { @entries.size }

pub fn Vocabulary.word(self, id: EventId) -> [u8] {
  entry = @entries[id]
  @bytes[entry.start..entry.start + entry.size]
}

pub fn Vocabulary.kind(self, id: EventId) -> Kind {
  Kind.of_sign(@word(id)[0]) else panic("the parser only accepts known signs")
}

// Returns the word's number. A new word gets the next one.
pub inline fn Vocabulary.add(edit self, word: [u8]) -> EventId {
  digest = digest_of(word)
  var slot = @home_slot(word, digest)
  while @slots[slot] != 0 {
    id = @slots[slot] - 1
    entry = @entries[id]
    if entry.size == word.size and are_equal(entry.digest, digest) {
      if word.size <= digest_bytes or @word(id) == word { return id }
    }

    slot = (slot + 1) & (@slots.size - 1)
  }

  @insert(word, slot)
}

fn Vocabulary.insert(edit self, word: [u8], slot: Int) -> EventId {
  @entries.push(Entry { digest: digest_of(word), start: @bytes.size, size: word.size })
  @bytes.extend(word)
  @slots[slot] = u32(@entries.size)
  if @entries.size * slots_per_word > @slots.size { @grow() }
  u32(@entries.size - 1)
}

fn Vocabulary.grow(edit self) {
  @slots = List.filled(4 * @slots.size, 0)
  for id in 0..@entries.size {
    var slot = @home_slot(@word(u32(id)), @entries[id].digest)
    while @slots[slot] != 0 { slot = (slot + 1) & (@slots.size - 1) }
    @slots[slot] = u32(id + 1)
  }
}

inline fn Vocabulary.home_slot(self, word: [u8], digest: Digest) -> Int {
  var hash = mix(digest[0], digest[1] ^ u64(word.size)) +% mix(digest[2].rotate_left(32), digest[3])

  // A long word's digest leaves out its middle.
  var at = 16
  while at < word.size - 16 {
    hash = mix(hash, word.load_le64(at))
    at += 8
  }

  Int(hash & u64(@slots.size - 1))
}

// Takes the first and the last 16 bytes, by loads that overlap if the word is short.
inline fn digest_of(word: [u8]) -> Digest {
  if word.size < 8 { return [word.load_le64_padded(), 0, 0, 0] }
  last = word.size - 8
  [
    word.load_le64(0),
    word.load_le64(min(8, last)),
    word.load_le64(max(last - 8, 0)),
    word.load_le64(last),
  ]
}

inline fn are_equal(a: Digest, b: Digest) -> Bool {
  ((a[0] ^ b[0]) | (a[1] ^ b[1]) | (a[2] ^ b[2]) | (a[3] ^ b[3])) == 0
}

// Folds a 128-bit product in half. The constants are arbitrary, and keep the factors from being 0.
inline fn mix(a: u64, b: u64) -> u64 {
  (x, y) = (a ^ 0x9e37_79b9_7f4a_7c15, b ^ 0xd6e8_feb8_6659_fd93)
  (x *% y) ^ x.mul_high(y)
}
