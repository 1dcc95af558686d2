// Reads a trace in pieces of whole lines.
import io

const byte_order_mark = "\u{feff}"

// A piece of a trace is read into a buffer that's used again for the next.
pub type Piece { buffer: List<u8> = [], start: Size = 0, end: Size = 0 }

pub fn Piece.new() -> Piece { Piece {} }

pub fn Piece.text(self) -> [u8] { @buffer[@start..@end] }

fn Piece.skip_byte_order_mark(edit self) {
  if @text().starts_with(byte_order_mark) { @start += byte_order_mark.size }
}

// Input that's read in order.
pub type Stream {
  reader: io.Reader,
  unfinished_line: List<u8> = [],
  pub readonly bytes_read: Int = 0,
  pub readonly has_ended: Bool = false,
}

pub fn Stream.new(take reader: io.Reader) -> Stream { Stream { reader } }

// Reads the lines that have arrived. It doesn't wait for more, so that a fault in them is reported
// even if the writer has stalled.
pub fn Stream.read(edit self, edit piece: Piece) {
  is_first = @bytes_read == 0
  piece.buffer.clear()
  piece.buffer.extend(@unfinished_line)
  piece.start = 0
  loop {
    count = @reader.fill(1)
    @has_ended = count == 0
    piece.end = piece.buffer.size
    if @has_ended { break }
    last_feed = @reader.buffered().find_last('\n')
    piece.buffer.extend(@reader.buffered())
    @reader.skip(count)
    @bytes_read += count
    if last_feed is some(at) {
      piece.end += at + 1
      break
    }
  }

  @unfinished_line = copy piece.buffer[piece.end..]
  if is_first { piece.skip_byte_order_mark() }
}
