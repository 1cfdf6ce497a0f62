// The parser's inner loop, which follows known phrases along 16 lines at once.
//
// Where a phrase starts depends on the one before it, through two table lookups. So along a single
// line the processor would mostly wait, and lanes give it other work to do meanwhile.
import masks
import ./phrases { Pattern, Phrase, PhraseId, agreement, pattern_bytes }

pub const lane_count = 16

// A phrase's id, event count, passage count and size, in 16 bits each from the top down. Adding
// guesses adds up their counts, and no field overflows in a sum of most_steps of them.
pub type Guess = u64
const most_steps = 1000

// No text agrees with a pattern for this long.
pub const no_guess: Guess = 2 * pattern_bytes

pub inline fn id_of(guess: Guess) -> PhraseId { u32(guess >> 48) }
pub inline fn event_count_of(guess: Guess) -> Size { Int(u16.wrap(guess >> 32)) }
pub inline fn passage_count_of(guess: Guess) -> Size { Int(u16.wrap(guess >> 16)) }
pub inline fn size_of(guess: Guess) -> Size { Int(u16.wrap(guess)) }

const slot_bits = 15
const hashed_bytes = 32

// Guesses a phrase from a hash of its first word. Words may share a slot, so a guess only counts
// once its pattern has been compared with the text.
pub type Guesses { slots: List<Guess> } where slots.size == 1 << slot_bits

pub fn Guesses.new() -> Guesses { Guesses { slots: List.filled(1 << slot_bits, no_guess) } }

pub inline fn Guesses.at(self, text: [u8], at: Size) -> Guess {
  @slots[slot_of(text[at..at + hashed_bytes])]
}

// A phrase that doesn't fit in a guess is left for the phrasebook to find.
pub inline fn Guesses.remember(edit self, text: [u8], at: Size, id: PhraseId, phrase: Phrase) {
  if id > u16.max_value() or phrase.size > pattern_bytes { return }
  @slots[slot_of(text[at..at + hashed_bytes])] = (u64(id) << 48)
    | (u64(phrase.event_count) << 32)
    | (u64(phrase.passage_count) << 16)
    | u64(phrase.size)
}

// word_masks[size] keeps that many bytes of a window.
const word_masks: [[u64; 4]; 33] = make_word_masks()

fn make_word_masks() -> [[u64; 4]; 33] {
  var all = [[u64(0); 4]; 33]
  for size in 0..=hashed_bytes {
    for byte in 0..size { all[size][byte / 8] |= u64(0xff) << (8 * (byte % 8)) }
  }

  all
}

// Each quarter of the word is rotated by its own amount, so that their order matters.
inline fn slot_of(window: [u8]) -> Int {
  require window.size == hashed_bytes

  word_size = masks.bitmask_x32(k => window[k] <= ' ').trailing_zeros()
  var quarters = [u64(0); 4], folded: u64 = 0
  for k in 0..4 {
    quarters[k] = window.load_le64(8 * k) & word_masks[word_size][k]
  }

  for k in 0..4 {
    quarters[k] =
      (quarters[k] <<% [u64(1), 13, 27, 44][k]) | (quarters[k] >> [u64(63), 51, 37, 20][k])
  }

  for k in 0..4 { folded ^= quarters[k] }
  Int((folded *% 0x9e37_79b9_7f4a_7c15) >> (64 - slot_bits))
}

// A lane reads the text from `at`, where it expects `guess`, and writes each phrase that it passes
// to the output from `written`. `passed` is the sum of their guesses.
pub data Lane { at: Size = 0, guess: Guess = no_guess, written: Size = 0, passed: Guess = 0 }

// `live` has a bit for each lane that has text left. The others have to expect no_guess.
pub data Lanes { all: [Lane; lane_count] = [Lane {}; lane_count], live: u64 = 0, steps: Size = 0 }

// Moves every lane on by a phrase at a time, until a live one's guess is wrong. Returns a bit for
// each lane that needs attention, which includes collecting and clearing its `passed`.
pub simd fn Lanes.follow(
  edit self,
  guesses: Guesses,
  patterns: [Pattern],
  text: [u8],
  edit output: [PhraseId],
) -> u64 {
  while @steps < most_steps {
    var stuck: u64 = 0
    for number in 0..lane_count {
      edit lane = @all[number]
      (at, guess) = (lane.at, lane.guess)
      if agreement(text[at..at + pattern_bytes], patterns[id_of(guess)]) >= size_of(guess) {
        lane.at = at + size_of(guess)
        lane.guess = guesses.at(text, at + size_of(guess))
        lane.passed +%= guess
        output[lane.written] = id_of(guess)
        lane.written += 1
      } else {
        stuck |= u64(1) << number
      }
    }

    @steps += 1
    if (stuck & @live) != 0 { return stuck & @live }
  }

  @steps = 0
  @live
}
