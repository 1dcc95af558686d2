// Reads a trace in pieces of whole lines.
import io

const byte_order_mark = "\u{feff}"

// A piece of a trace is read into a buffer that's used again for the next.
pub type Piece { buffer: List<u8> = [], start: Size = 0, end: Size = 0 }

pub fn Piece.new() -> Piece { Piece {} }

pub fn Piece.text(self) -> [u8] { @buffer[@start..@end] }

fn Piece.skip_byte_order_mark(edit self) {
  if @text().starts_with(byte_order_mark) { @start += byte_order_mark.size }
}

// Input that's read in order.
pub type Stream {
  reader: io.Reader,
  unfinished_line: List<u8> = [],
  pub readonly bytes_read: Int = 0,
  pub readonly has_ended: Bool = false,
}

pub fn Stream.new(take reader: io.Reader) -> Stream { Stream { reader } }

// Reads the lines that have arrived. It doesn't wait for more, so that a fault in them is reported
// even if the writer has stalled.
pub fn Stream.read(edit self, edit piece: Piece) {
  is_first = @bytes_read == 0
  piece.buffer.clear()
  piece.buffer.extend(@unfinished_line)
  piece.start = 0
  loop {
    count = @reader.fill(1)
    @has_ended = count == 0
    piece.end = piece.buffer.size
    if @has_ended { break }
    last_feed = @reader.buffered().find_last('\n')
    piece.buffer.extend(@reader.buffered())
    @reader.skip(count)
    @bytes_read += count
    if last_feed is some(at) {
      piece.end += at + 1
      break
    }
  }

  @unfinished_line = copy piece.buffer[piece.end..]
  if is_first { piece.skip_byte_order_mark() }
}

// A file is cut into parts that can be read in any order. Each has the lines that start in it.
pub type Parts { file: io.File, size: Size, part_bytes: Size where it > 0 }

pub fn Parts.count(self) -> Int { @size.ceil_div(@part_bytes) }

// Reads up to `count` bytes more into the piece, but none that the file has gained since it was
// opened. `from` is the offset of the buffer's start.
fn Parts.read_more(self, from: Int, count: Int, edit piece: Piece) {
  end = min(piece.end + count, @size - from)
  piece.buffer.grow_to(end, 0)
  read_bytes = @file.read_at(from + piece.end, edit piece.buffer[piece.end..end])
  if piece.end + read_bytes < end { fail @file.error(:busy) }
  piece.end = end
}

// Enough to reach the end of nearly any line.
const overrun = 256

pub fn Parts.read(self, part: Int, edit piece: Piece) {
  // The byte before the part shows whether a line starts with it.
  from = max(part * @part_bytes - 1, 0)
  last = min((part + 1) * @part_bytes, @size) - 1 - from
  (piece.start, piece.end) = (0, 0)
  @read_more(from, last + overrun, edit piece)
  if part > 0 {
    feed = piece.buffer[..last].find('\n') else {
      piece.end = 0
      return
    }

    piece.start = feed + 1
  }

  var searched = last
  loop {
    if piece.buffer[searched..piece.end].find('\n') is some(feed) {
      piece.end = searched + feed + 1
      break
    }

    if from + piece.end == @size { break }
    searched = piece.end
    @read_more(from, piece.end, edit piece)
  }

  if part == 0 { piece.skip_byte_order_mark() }
}

pub type Input = parts(Parts) | stream(Stream)

// Opens a file, or standard input if there's no path. One of over `max_streamed_bytes` is cut into
// parts if it can be.
pub fn open(path: Path?, max_streamed_bytes: Size, part_bytes: Size) -> Input {
  file = if path is some(named) {
    io.open(named)
  } else {
    io.open_stdin() else return :stream(Stream.new(io.stdin()))
  }

  stat = file.stat()
  if stat.kind == :file and stat.size > max_streamed_bytes {
    return :parts(Parts { file, size: stat.size, part_bytes })
  }

  :stream(Stream.new(file.into_reader()))
}
