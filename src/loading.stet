// Reads a log in chunks of whole lines, and parses them on all cores.
import cores
import io
import ./archive { Archive }
import ./parser { padding }
import ./playthroughs { Batch }
import ./shard { Shard }
import ./syntax { InvalidLine }

// A chunk is still in its core's cache when it's parsed.
const usual_chunk_bytes = 512 * 1024

// With no path, it reads standard input. A file that changes meanwhile is an error, since its
// chunks needn't be of the same log.
pub fn load(path: Path?, chunk_bytes: Size = usual_chunk_bytes) -> Archive {
  require chunk_bytes > 0

  claim if succeeds { io.File.read_at never failed and io.Reader.fill never failed }
  claim if succeeds { ParsedLog.add never failed }

  opened = if path is some(named) { io.open(named) } else { io.open_stdin() }
  with Workers = Pool {} {
    log = match opened {
      some(file) if file.stat().kind is :file => read_unchanged(file, chunk_bytes)
      some(pipe) => read_stream(pipe.reader(), chunk_bytes)
      none => read_stream(io.stdin(), chunk_bytes)
    }

    Archive.new(Workers.take_shards(), take log.batches)
  }
}

// A result, or a failure that's held back until it's known how to report it.
type Attempt<T> = done(T) | invalid(InvalidLine) | unreadable(io.Error)

fn attempt<T: Owned>(step: fn() -> T fails InvalidLine | io.Error) -> Attempt<T> {
  :done(step() catch e {
    return match e {
      InvalidLine(bad) => :invalid(bad)
      io.Error(failure) => :unreadable(failure)
    }
  })
}

fn Attempt.value_or_fail(take self) -> T {
  match take self {
    :done(value) => value
    :invalid(bad) => fail bad
    :unreadable(failure) => fail failure
  }
}

// A change can make a line invalid or a read short, so it outranks those failures. They're held
// back because fail_if_changed only looks at the file again if its closure succeeds.
fn read_unchanged(file: io.File, chunk_bytes: Size) -> ParsedLog {
  claim if succeeds { io.File.read_at never failed and io.Reader.fill never failed }
  claim if succeeds { ParsedLog.add never failed }

  file.fail_if_changed(() => attempt(() => read_file(file, chunk_bytes))).value_or_fail()
}

// Each core reads its own chunks, since copying them takes as long as parsing them does.
fn read_file(file: io.File, chunk_bytes: Size) -> ParsedLog {
  claim if succeeds { io.File.read_at never failed and io.Reader.fill never failed }
  claim if succeeds { ParsedLog.add never failed }

  size = file.size()
  if size <= chunk_bytes { return read_stream(file.reader(), chunk_bytes) }
  cores.fold(
    List.filled_by(size.ceil_div(chunk_bytes), number => number * chunk_bytes),
    :in_order,
    ParsedLog {},
    start => {
      var worker = Workers.hire()
      (first, end) =
        read_lines(file, size, start, min(start + chunk_bytes, size), edit worker.buffer)
      parsed = parse(edit worker.shard, worker.buffer[first..end + padding])
      Workers.release(worker)
      parsed
    },
    (edit log, take parsed) => log.add(parsed),
  )
}

// Reads the lines that begin from `start` up to `end`. Returns where they are in the buffer.
fn read_lines(
  file: io.File,
  size: Size,
  start: Size,
  end: Size,
  edit buffer: List<u8>,
) -> (Size, Size) {
  // The byte before `start` says whether a line begins there.
  offset = max(start - 1, 0)
  var filled = min(end + (end - start) / 128, size) - offset
  read_into(file, offset, 0, filled, edit buffer)
  first = if start == 0 { 0 } else { buffer[..end - offset].find_or_end('\n') + 1 }
  if first >= end - offset { return (0, 0) }

  var searched = end - offset - 1
  loop {
    if buffer[searched..filled].find('\n') is some(at) { return (first, searched + at + 1) }
    if offset + filled == size {
      buffer[filled] = '\n'
      return (first, filled + 1)
    }

    searched = filled
    filled = min(filled + filled.ceil_div(8), size - offset)
    read_into(file, offset, searched, filled, edit buffer)
  }
}

// Fills part of a buffer that holds the file from `offset`. Leaves room for a line break and
// padding.
fn read_into(file: io.File, offset: Size, from: Size, to: Size, edit buffer: List<u8>) {
  buffer.grow_to(to + 1 + padding, 0)

  // A short read means that the file has shrunk, so read_unchanged replaces this failure with
  // :changed. It's only reported as it is if the file's size and time show no change by then.
  if file.read_at(offset + from, edit buffer[from..to]) < to - from { fail file.error(:busy) }
}

type Stream { reader: io.Reader, chunk_bytes: Size }

fn read_stream(take reader: io.Reader, chunk_bytes: Size) -> ParsedLog {
  claim if succeeds { io.File.read_at never failed and io.Reader.fill never failed }
  claim if succeeds { ParsedLog.add never failed }

  (whole, _) = cores.fold_stream(
    Stream { reader, chunk_bytes },
    Stream.next,
    :in_order,
    ParsedLog {},
    chunk => {
      var worker = Workers.hire()
      parsed = parse(edit worker.shard, chunk)
      Workers.release(worker)
      parsed
    },
    (edit log, take parsed) => log.add(parsed),
  )

  whole
}

// Reads to the first line break that makes a full chunk, or else to the end of the log.
fn Stream.next(edit self) -> List<u8>? {
  var text = List<u8>(), is_full = false
  while not is_full and @reader.fill(1) > 0 {
    // Growing it would copy it.
    if text.is_empty() { text.reserve(@chunk_bytes + @chunk_bytes / 8) }
    piece = @reader.buffered()
    wanted = (@chunk_bytes - text.size).clamp(0, piece.size)
    line_end = wanted + piece[wanted..].find_or_end('\n')
    is_full = line_end < piece.size
    text.extend(piece.first_items(line_end + 1))
    @reader.skip(min(line_end + 1, piece.size))
  }

  if try text.last() != '\n' { text.push('\n') }
  text.grow_by(padding, 0)
  text
}

// A chunk doesn't know its first line's number, so its failure is held back for ParsedLog.add.
fn parse(edit shard: Shard, text: [u8]) -> Attempt<Batch> {
  claim if result is :done(_) { parser.Parser.read_lines never failed }

  attempt(() => shard.add(text))
}

type ParsedLog { batches: List<Batch> = [], line_count: Size = 0 }

fn ParsedLog.add(edit self, take parsed: Attempt<Batch>) {
  claim fails == (parsed is not :done(_))

  batch = parsed.value_or_fail() catch InvalidLine(bad) {
    fail InvalidLine { ..bad, line: @line_count + bad.line }
  }

  first_line = @line_count + 1
  @line_count += batch.line_count
  @batches.push(Batch { ..batch, first_line })
}

// What a core keeps from one chunk to the next.
data Worker { shard: Shard, buffer: List<u8> = [] }

// The last worker to be released is hired first, so a core usually gets back the one in its cache.
type Pool { idle: List<Worker> = [], size: Size = 0 }
locked port Workers = Pool { hire, release, take_shards }

fn Pool.hire(edit self) -> Worker {
  if @idle.pop() is some(worker) { return worker }
  @size += 1
  Worker { shard: Shard.new(@size - 1) }
}

fn Pool.release(edit self, take worker: Worker) { @idle.push(worker) }

fn Pool.take_shards(edit self) -> List<Shard> {
  @idle.sort_by(worker => worker.shard.number)
  var shards = List<Shard>()
  for worker in take @idle.take() { shards.push(take worker.shard) }
  shards
}
