// Reads a log as a stream, and parses it on all cores.
import cores
import io
import ./archive { Archive }
import ./batch
import ./bitmap { page_bits }

type Source { reader: io.Reader, pages_read: Size = 0, last_page_bytes: Size = 0 }
data PageOfLines { number: Size, text: List<u8> }

// Returns the next page_bits lines, or as many as are left, or none at the end of the log.
fn Source.next(edit self) -> PageOfLines? {
  var text = List<u8>(), lines_wanted = page_bits
  text.reserve(@last_page_bytes + @last_page_bytes / 8)  // Growing it would copy it.
  while lines_wanted > 0 and @reader.fill(1) > 0 {
    chunk = @reader.buffered()
    var end: Size = 0
    while lines_wanted > 0 and chunk[end..].find('\n') is some(newline) {
      end += newline + 1
      lines_wanted -= 1
    }

    if lines_wanted > 0 { end = chunk.size }
    text.extend(chunk[..end])
    @reader.skip(end)
  }

  if text.is_empty() { return none }
  @pages_read += 1
  @last_page_bytes = text.size
  PageOfLines { number: @pages_read - 1, text }
}

pub fn load(take reader: io.Reader) -> Archive {
  (archive, _) = cores.fold_stream(
    Source { reader },
    Source.next,
    :in_order,
    Archive.new(),
    lines => batch.parse(lines.text, lines.number),
    (edit archive, take parsed) => archive.add(parsed),
  )

  archive
}
