import system { FakeDisk }

with Fs, Disk, FileInfo, FileControl = FakeDisk.new()

type LineBytes = Int where 0 <= it <= 700
type PartBytes = Int where 1 <= it <= 300

test "a file's parts have each of its lines once" (
  lines: List<LineBytes>,
  part_bytes: PartBytes,
  has_mark: Bool,
) {
  text = lines.map(length => "x".repeat(length)).join("\n")
  Fs.files["in"] = concat([if has_mark { byte_order_mark } else { "" }, text])
  :parts(parts) = open("in", 0, part_bytes) else return
  Fs.files["in"].extend("what's added later isn't read\n")
  var piece = Piece.new(), all = List<u8>()
  for part in 0..parts.count() {
    parts.read(part, edit piece)
    expect piece.text().is_empty() or all.is_empty() or all.ends_with("\n")
    all.extend(piece.text())
  }

  expect all == text.bytes
}
