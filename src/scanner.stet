// Turns whole lines of a trace into a batch. It needs to know nothing of the lines before them, so
// several scanners can work on one trace.
//
// A line that isn't written the usual way is left to `syntax.parse`, which also finds every
// mistake.
import masks
import ./batch { Batch, Entry, Request, other_line }
import ./digits
import ./labels { Labels, key_at, key_bytes }
import ./stretch { At, Group, Starts, group_lines, margin, stretch_bytes, window_bytes }
import ./syntax

pub type Scanner {
  number: Size,
  sites: Labels = Labels.new(),
  names: Labels = Labels.new(),
  starts: Box<Starts> = Box.of([margin; stretch_bytes + group_lines + 1]),
}
  claim @starts[0] == margin

pub fn Scanner.new(number: Size) -> Scanner { Scanner { number } }

inline fn known_label(labels: Labels, window: [u8], space_at: Int, end: Int) -> u32? {
  if end <= space_at or window[space_at] != ' ' { return none }
  if end - space_at > key_bytes { return labels.find(window, space_at, end) }
  labels.find_short(key_at(window, space_at, end))
}

inline fn Scanner.usual_request(self, window: [u8], from: Int, end: Int) -> Request? {
  (address, hex_count) = digits.hex(window[from..from + 16])
  at = from + hex_count
  (size, count) = digits.decimal(window[at + 1..at + 9])
  if address == syntax.null or window[at] != ' ' or count == 0 { return none }
  Request { address, size, site: try known_label(@sites, window, at + 1 + count, end) }
}

// Reads a line that a group's passes have left, if it has single spaces and a known label.
inline fn Scanner.usual_entry(self, window: [u8], start: At, end: Int) -> Entry? {
  require window.size == window_bytes

  if end <= start { return :blank }
  text = window[start..]
  if text.starts_with("end ") { return :end(try known_label(@names, window, start + 3, end)) }
  if text.starts_with("begin ") {
    return :begin(try known_label(@names, window, start + 5, end))
  }

  if text.starts_with("alloc 0x") { return :alloc(try @usual_request(window, start + 8, end)) }
  if not text.starts_with("realloc 0x") { return none }
  (from, count) = digits.hex(text[10..26])
  if count == 0 or not text[10 + count..].starts_with(" 0x") { return none }
  :realloc(from, try @usual_request(window, Int(start) + 13 + count, end))
}

fn number_label(edit labels: Labels, label: [u8], edit new: List<List<u8>>) -> u32 {
  known = labels.count()
  number = labels.number(label)
  if number == known { new.push(copy label) }
  number
}

fn Scanner.number_request(edit self, request: syntax.Request, edit batch: Batch) -> Request {
  site = number_label(edit @sites, request.site, edit batch.new_sites)
  Request { address: request.address, size: request.size, site }
}

fn Scanner.any_entry(edit self, line: [u8], edit batch: Batch) -> Entry {
  entry = syntax.parse(line) catch e { return :malformed(e) }
  match entry {
    :blank => :blank
    :begin(name) => :begin(number_label(edit @names, name, edit batch.new_names))
    :end(name) => :end(number_label(edit @names, name, edit batch.new_names))
    :alloc(request) => :alloc(@number_request(request, edit batch))
    :free(address) => :free(address)
    :realloc(from, request) => :realloc(from, @number_request(request, edit batch))
  }
}

// Adds the lines that end in a stretch of `size` bytes, and returns how many bytes they have.
simd fn Scanner.add_stretch(edit self, window: [u8], size: Size, edit batch: Batch) -> Int {
  require window.size == window_bytes, size <= stretch_bytes
  proved require stretch.has_no_feed(window, margin + size, margin + stretch_bytes)
  claim 0 <= batch.line_count - old batch.line_count <= result <= size

  lines = stretch.find_lines(window, size, edit @starts)
  group_count = lines.count.ceil_div(group_lines)
  batch.make_room(group_count * group_lines)
  var group = Group.new()
  for number in 0..group_count {
    invariant batch.has_room_for(group_count * group_lines)

    first = number * group_lines
    (from, to) = (batch.line_count + first, batch.line_count + first + group_lines)
    real = u64.max_value() >> max(first + group_lines - lines.count, 0)
    starts = @starts[first..=first + group_lines]
    (allocs, frees) =
      group.read_addresses(window, starts, lines.has_returns, edit batch.addresses[from..to])

    usual_allocs = group.read_requests(
      window,
      starts,
      allocs & real,
      @sites,
      edit batch.sizes[from..to],
      edit batch.sites[from..to],
    )

    var others = real & ~(usual_allocs | frees)
    while others != 0 {
      line = masks.first_set_bit(others)
      others = masks.clear_first_set_bit(others)
      (start, end) = (@starts[first + line], group.ends[line])
      entry = @usual_entry(window, start, end) else @any_entry(window[start..end], edit batch)
      batch.addresses[from + line] = other_line
      batch.others.push(entry)
    }
  }

  batch.line_count += lines.count
  @starts[lines.count] - margin
}

// Adds the lines that end in the stretch from `at`, and returns how many bytes they have.
fn Scanner.add_lines(edit self, text: [u8], at: Size, edit batch: Batch) -> Int {
  require at <= text.size
  claim 0 <= batch.line_count - old batch.line_count <= result <= text.size - at

  if text.slice(at - margin, at - margin + window_bytes) is some(window) {
    return @add_stretch(window, stretch_bytes, edit batch)
  }

  near_an_end = text[at..].first_items(stretch_bytes)
  var window = [u8(0); window_bytes]
  window[margin..margin + near_an_end.size].copy_from(near_an_end)
  @add_stretch(window, near_an_end.size, edit batch)
}

// Puts the lines of `text` in the batch, in place of what it held. The last needs no line feed.
pub fn Scanner.scan(edit self, text: [u8], edit batch: Batch) {
  claim never panics except [labels.too_many_labels]

  (batch.scanner, batch.line_count, batch.new_sites, batch.new_names) = (@number, 0, [], [])
  batch.others.clear()
  batch.make_room(0)

  var at = 0
  while at < text.size {
    invariant batch.line_count <= at

    taken = @add_lines(text, at, edit batch)
    at += taken
    if taken == 0 {
      // The line is longer than a stretch, or has no line feed.
      (line, _) = text[at..].cut('\n')
      entry = @any_entry(line, edit batch)
      batch.make_room(1)
      batch.addresses[batch.line_count] = other_line
      batch.others.push(entry)
      batch.line_count += 1
      at += line.size + 1
    }
  }
}
