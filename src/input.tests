import system { FakeDisk, FakeStdin }

with Fs, Disk, FileInfo, FileControl = FakeDisk.new(), Stdin = FakeStdin.new("")

type LineBytes = Int where 0 <= it <= 700
type PartBytes = Int where 1 <= it <= 300

test "a file's parts have each of its lines once" (
  lines: List<LineBytes>,
  part_bytes: PartBytes,
  has_mark: Bool,
) {
  text = lines.map(length => "x".repeat(length)).join("\n")
  Fs.files["in"] = concat([if has_mark { byte_order_mark } else { "" }, text])
  :parts(parts) = open("in", 0, part_bytes) else return
  Fs.files["in"].extend("what's added later isn't read\n")
  var piece = Piece.new(), all = List<u8>()
  for part in 0..parts.count() {
    parts.read(part, edit piece)
    expect piece.text().is_empty() or all.is_empty() or all.ends_with("\n")
    all.extend(piece.text())
  }

  expect all == text.bytes
}

test "a stream's pieces have each of its lines once, however it arrives" (
  lines: List<LineBytes>,
  read_limit: PartBytes,
  write_bytes: PartBytes,
  has_mark: Bool,
) {
  text = lines.map(length => "x".repeat(length)).join("\n")
  written = concat([if has_mark { byte_order_mark } else { "" }, text])
  Fs.files["in"] = copy written
  for at in 0..written.size by write_bytes {
    Stdin.after(1ms * at, written[at..].first_items(write_bytes))
  }

  paths: List<Path?> = ["in", none]
  for path in paths {
    :stream(opened) = open(path, written.size, read_limit) else panic("a small input is streamed")
    var stream = opened, piece = Piece.new(), all = List<u8>()
    while not stream.has_ended {
      stream.read(edit piece)
      expect stream.has_ended or piece.text().ends_with("\n")
      all.extend(piece.text())
    }

    expect all == text.bytes
  }
}

test "a file that shrinks while it's read is said to have changed" {
  Fs.files["in"] = concat(["# a comment\n".repeat(5)])
  :parts(parts) = open("in", 0, 20) else panic("a file can be cut into parts")
  bytes_left = each(0..60)
  Fs.files["in"].truncate(bytes_left)
  var piece = Piece.new()
  expect parts.read(parts.count() - 1, edit piece) fails io.Error { reason: :changed, .. }
}
