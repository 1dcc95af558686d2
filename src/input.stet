// Reads a trace in pieces of whole lines.
import io
import system { FsError }

const byte_order_mark = "\u{feff}"

// A piece of a trace is read into a buffer that's used again for the next.
pub type Piece { buffer: List<u8> = [], start: Size = 0, end: Size = 0 }

pub fn Piece.new() -> Piece { Piece {} }

pub fn Piece.text(self) -> [u8] { @buffer[@start..@end] }

fn Piece.skip_byte_order_mark(edit self) {
  if @text().starts_with(byte_order_mark) { @start += byte_order_mark.size }
}

// Input that's read in order. With no reader it's standard input, which is quicker to read
// directly.
pub type Stream {
  reader: io.Reader?,
  read_limit: Size where it > 0,
  unfinished_line: List<u8> = [],
  pub readonly bytes_read: Int = 0,
  pub readonly has_ended: Bool = false,
  // The bytes that have been read after any byte-order mark, and those given out in pieces.
  received: ProofOnly<List<u8>> = proof_only([]),
  pub readonly given: ProofOnly<List<u8>> = proof_only([]),
}

// No byte has been lost, repeated or changed, and no line has been cut in two.
pub spec fn Stream.is_intact(self) -> Bool {
  @received == @given + @unfinished_line
    and @received.size <= @bytes_read
    and if @has_ended {
      @unfinished_line.is_empty()
    } else {
      @given.is_empty() or @given.last() == '\n'
    }
}

// Waits for some bytes, and returns how many it put in `room`, which is 0 at the end.
fn Stream.read_some(edit self, edit room: [u8]) -> Int {
  if edit @reader is some(reader) {
    count = min(reader.fill(1), room.size)
    room[..count].copy_from(reader.buffered()[..count])
    reader.skip(count)
    return count
  }

  reason: FsError = match Stdin.read_into(edit room) {
    :ok(count) => return count
    :closed => return 0
    :failed(failure) => failure
    :canceled => :canceled
    :timed_out => :busy
    :malformed => :other
  }

  fail io.Error { path: "standard input", reason }
}

// Reads the lines that have arrived. It doesn't wait for more, so that a fault in them is reported
// even if the writer has stalled.
pub fn Stream.read(edit self, edit piece: Piece) {
  spec was_intact = (old self).is_intact() and not old @has_ended
  claim if succeeds {
    @given == old @given + piece.text() and (not was_intact or @is_intact())
  }

  is_first = @bytes_read == 0
  var filled = @unfinished_line.size
  piece.buffer.grow_to(filled, 0)
  piece.buffer[..filled].copy_from(@unfinished_line)
  loop {
    invariant if was_intact {
      @received == @given + piece.buffer[..filled] and @received.size <= @bytes_read
    }

    // The room starts small, in case the input is.
    room = min(@read_limit, 4096 + @bytes_read)
    piece.buffer.grow_to(filled + room, 0)
    from = filled
    filled += @read_some(edit piece.buffer[from..from + room])
    @received = proof_only(@received + piece.buffer[from..filled])
    @bytes_read += filled - from
    @has_ended = filled == from
    last_feed = piece.buffer[from..filled].find_last('\n')
    (piece.start, piece.end) = (0, if last_feed is some(at) { from + at + 1 } else { filled })
    if @has_ended or last_feed is not none { break }
  }

  @unfinished_line = copy piece.buffer[piece.end..filled]
  if is_first { piece.skip_byte_order_mark() }
  (@received, @given) =
    (proof_only(@received[min(piece.start, @received.size)..]), proof_only(@given + piece.text()))
}

// A file is cut into parts that can be read in any order. Each has the lines that start in it.
pub type Parts { file: io.File, size: Size, part_bytes: Size where it > 0 }

pub fn Parts.count(self) -> Int { @size.ceil_div(@part_bytes) }

// Reads up to `count` bytes more into the piece, but none that the file has gained since it was
// opened. `from` is the offset of the buffer's start.
fn Parts.read_more(self, from: Int, count: Int, edit piece: Piece) {
  end = min(piece.end + count, @size - from)
  piece.buffer.grow_to(end, 0)
  read_bytes = @file.read_at(from + piece.end, edit piece.buffer[piece.end..end])
  if piece.end + read_bytes < end { fail @file.error(:changed) }
  piece.end = end
}

// Enough to reach the end of nearly any line.
const overrun = 256

pub fn Parts.read(self, part: Int, edit piece: Piece) {
  // The byte before the part shows whether a line starts with it.
  from = max(part * @part_bytes - 1, 0)
  last = min((part + 1) * @part_bytes, @size) - 1 - from
  (piece.start, piece.end) = (0, 0)
  @read_more(from, last + overrun, edit piece)
  if part > 0 {
    feed = piece.buffer[..last].find('\n') else {
      piece.end = 0
      return
    }

    piece.start = feed + 1
  }

  var searched = last
  loop {
    if piece.buffer[searched..piece.end].find('\n') is some(feed) {
      piece.end = searched + feed + 1
      break
    }

    if from + piece.end == @size { break }
    searched = piece.end
    @read_more(from, piece.end, edit piece)
  }

  if part == 0 { piece.skip_byte_order_mark() }
}

pub type Input = parts(Parts) | stream(Stream)

// Opens a file, or standard input if there's no path. One of over `max_streamed_bytes` is cut into
// parts if it can be.
pub fn open(path: Path?, max_streamed_bytes: Size, part_bytes: Size) -> Input {
  file = if path is some(named) {
    io.open(named)
  } else {
    io.open_stdin() else return :stream(Stream { reader: none, read_limit: part_bytes })
  }

  stat = file.stat()
  if stat.kind == :file and stat.size > max_streamed_bytes {
    return :parts(Parts { file, size: stat.size, part_bytes })
  }

  :stream(Stream { reader: file.into_reader(), read_limit: part_bytes })
}
