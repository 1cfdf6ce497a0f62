// The parser's inner loop, which follows known phrases along 24 lines at once.
//
// Where a phrase starts depends on the one before it, through a hash and two table lookups. So
// along a single line the processor would mostly wait. Here each team of lanes is at a different
// stage of its step, and has its answers by the time that the other teams have had their turns.
import masks
import ./phrases { Pattern, Phrase, PhraseId, differences, pattern_bytes }
import ./syntax { separators }

const team_size = 8
const team_count = 3
pub const lane_count = team_size * team_count

// A phrase's id is in the top half. Below it, there's a byte each for whether it's a check,
// its event count, its passage count and its size.
type Guess = u64

// No text agrees with a pattern for this long.
const no_guess: Guess = 2 * pattern_bytes

inline fn guess_of(id: PhraseId, phrase: Phrase) -> Guess {
  (u64(id) << 32)
    | (u64(Int(phrase.is_check)) << 24)
    | (u64(phrase.event_count) << 16)
    | (u64(phrase.passage_count) << 8)
    | u64(phrase.size)
}

inline fn id_of(guess: Guess) -> PhraseId { u32(guess >> 32) }
inline fn is_check(guess: Guess) -> Bool { (guess & (1 << 24)) != 0 }
inline fn event_count_of(guess: Guess) -> Size { Int((guess >> 16) & 0xff) }
inline fn passage_count_of(guess: Guess) -> Size { Int((guess >> 8) & 0xff) }
inline fn size_of(guess: Guess) -> Size { Int(guess & 0xff) }

const slot_bits = 16
const hashed_bytes = 32

// Guesses a phrase from a hash of its first word. Words may share a slot, so a guess only counts
// once its pattern has been compared with the text.
pub type Guesses { slots: List<Guess> } where slots.size == 1 << slot_bits

pub fn Guesses.new() -> Guesses { Guesses { slots: List.filled(1 << slot_bits, no_guess) } }

// The text begins with the phrase's first word. One that's too long for a pattern is never guessed.
pub inline fn Guesses.remember(edit self, text: [u8], id: PhraseId, phrase: Phrase) {
  if phrase.size > pattern_bytes { return }
  [a, b, c, d] = first_word(text[..hashed_bytes])
  @slots[slot_of(a, b, c, d)] = guess_of(id, phrase)
}

// word_masks[size] keeps that many bytes of a window.
const word_masks: [[u64; 4]; 33] = make_word_masks()

fn make_word_masks() -> [[u64; 4]; 33] {
  var all = [[u64(0); 4]; 33]
  for size in 0..=hashed_bytes {
    for byte in 0..size { all[size][byte / 8] |= u64(0xff) << (8 * (byte % 8)) }
  }

  all
}

// Returns the window, with zeros after its first word.
inline fn first_word(window: [u8]) -> [u64; 4] {
  require window.size == hashed_bytes

  size = masks.bitmask_x32(k => window[k] <= ' ').trailing_zeros()
  var quarters = [u64(0); 4]
  for k in 0..4 { quarters[k] = window.load_le64(8 * k) & word_masks[size][k] }
  quarters
}

inline fn slot_of(a: u64, b: u64, c: u64, d: u64) -> u16 {
  folded = a ^ b.rotate_left(13) ^ c.rotate_left(27) ^ d.rotate_left(44)
  u16((folded *% 0x9e37_79b9_7f4a_7c15) >> (64 - slot_bits))
}

// Has a row for each field of a Lane, and three that carry a step from one stage to the next.
type Team {
  at: [Int; team_size] = [0; team_size],
  written: [Int; team_size] = [0; team_size],
  checks_end: [Int; team_size] = [0; team_size],
  passage_counts: [Int; team_size] = [0; team_size],
  event_counts: [Int; team_size] = [0; team_size],
  slots: [u16; team_size] = [0; team_size],
  guessed: [Guess; team_size] = [no_guess; team_size],
  differences: [u64; team_size] = [0; team_size],
}

// `live` has a bit for each lane that has text left. The team whose turn it is is between steps.
pub type Lanes {
  teams: [Team; team_count] = [Team {}; team_count],
  turn: Size = 0,
  pub readonly live: u64 = (1 << lane_count) - 1,
}

pub fn Lanes.new() -> Lanes { Lanes {} }

// Moves the live lanes on by a phrase at a time, until some are stuck, and returns a bit for each
// of those. Only they may be moved before the next call. It may write one more id to a lane's
// output than it counts.
pub simd fn Lanes.follow(
  edit self,
  guesses: Guesses,
  patterns: [Pattern],
  text: [u8],
  edit output: [PhraseId],
) -> u64 {
  var first = @turn, second = (@turn + 1) % team_count, third = (@turn + 2) % team_count
  loop {
    @teams[second].compare(patterns, text, edit output)
    @teams[third].guess(guesses)
    @teams[first].hash(text)
    stuck = @teams[second].advance() & (@live >> (team_size * second))
    if stuck != 0 {
      @teams[second].pass_last_phrases(text, stuck)
      @turn = second
      return stuck << (team_size * second)
    }

    (first, second, third) = (second, third, first)
  }
}

inline fn Team.hash(edit self, text: [u8]) {
  var words = [u64(0); 4 * team_size]
  for lane in 0..team_size {
    word = first_word(text[@at[lane]..@at[lane] + pattern_bytes][..hashed_bytes])
    for k in 0..4 { words[4 * lane + k] = word[k] }
    text.prefetch(@at[lane] + 3 * pattern_bytes)
  }

  for n in 0..team_size {
    @slots[n] = slot_of(words[4 * n], words[4 * n + 1], words[4 * n + 2], words[4 * n + 3])
  }
}

inline fn Team.guess(edit self, guesses: Guesses) {
  for lane in 0..team_size { @guessed[lane] = guesses.slots[@slots[lane]] }
}

inline fn Team.compare(edit self, patterns: [Pattern], text: [u8], edit output: [PhraseId]) {
  for lane in 0..team_size {
    id = id_of(@guessed[lane])
    @differences[lane] = differences(text[@at[lane]..@at[lane] + pattern_bytes], patterns[id])
    output[@written[lane]] = id
  }
}

// Passes the phrases that were guessed right. Returns a bit for each of the other lanes.
inline fn Team.advance(edit self) -> u64 {
  var passed = [u64(0); team_size], wrong: u8 = 0
  for lane in 0..team_size {
    passed[lane] = if @agreed(lane) < size_of(@guessed[lane]) { 0 } else { @guessed[lane] }
  }

  for lane in 0..team_size {
    wrong |= if passed[lane] == 0 { u8(1) << lane } else { 0 }
  }

  for lane in 0..team_size { @pass(lane, passed[lane]) }
  wrong
}

// Counts the bytes before the first difference, in a way that vectors can.
inline fn Team.agreed(self, lane: Int) -> Int {
  ((@differences[lane] -% 1) & ~@differences[lane]).count_ones()
}

// A guess of 0 leaves the lane where it is.
inline fn Team.pass(edit self, lane: Int, guess: Guess) {
  @at[lane] += size_of(guess)
  @written[lane] += Int(guess != 0)
  @checks_end[lane] = if is_check(guess) { @written[lane] } else { @checks_end[lane] }
  @passage_counts[lane] += passage_count_of(guess)
  @event_counts[lane] += event_count_of(guess)
}

// At the end of a line, a guess is right in all but its last blank. Such a lane passes the phrase,
// and is left on the separator after it.
inline fn Team.pass_last_phrases(edit self, text: [u8], stuck: u64) {
  var left = stuck
  while left != 0 {
    lane = masks.first_set_bit(left)
    end = size_of(@guessed[lane]) - 1
    if @agreed(lane) == end and separators.has(text[@at[lane] + end]) {
      @pass(lane, @guessed[lane])
      @at[lane] -= 1
    }

    left = masks.clear_first_set_bit(left)
  }
}

// One lane's state, for the parser to work on while the lane is stuck. It reads the text from `at`,
// and writes each phrase that it passes to the output from `written`. Its latest check ends
// at `checks_end` there.
pub data Lane {
  at: Int,
  written: Int,
  checks_end: Int = 0,
  passage_count: Int = 0,
  event_count: Int = 0,
}

pub inline fn Lanes.get(self, number: Size) -> Lane {
  team = @teams[number / team_size]
  lane = number % team_size
  Lane {
    at: team.at[lane],
    written: team.written[lane],
    checks_end: team.checks_end[lane],
    passage_count: team.passage_counts[lane],
    event_count: team.event_counts[lane],
  }
}

pub inline fn Lanes.set(edit self, number: Size, state: Lane) {
  edit team = @teams[number / team_size]
  lane = number % team_size
  team.at[lane] = state.at
  team.written[lane] = state.written
  team.checks_end[lane] = state.checks_end
  team.passage_counts[lane] = state.passage_count
  team.event_counts[lane] = state.event_count
}

// The lane has to be at a line break, where no guess can move it.
pub inline fn Lanes.retire(edit self, number: Size) { @live &= ~(u64(1) << number) }
