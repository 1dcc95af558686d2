// Turns whole lines of a trace into a batch. It needs to know nothing of the lines before them, so
// several scanners can work on one trace.
//
// A line that isn't written the usual way is left to `syntax.parse`, which also finds every
// mistake.
part scanner_proofs

import masks
import ./batch { Batch, Entry, Request, other_line }
import ./digits
import ./labels { Labels, key_at, key_bytes }
import ./ledger { Asked, Statement }
import ./numbering { Labeling }
import ./reading { has_hex, has_request, has_word, passage_in, statement_of, statements_in }
import ./stretch {
  At, Group, Starts, are_starts, group_lines, has_no_feed, is_end, margin, says, stretch_bytes,
  window_bytes,
}
import ./syntax { is_label }

pub type Scanner {
  pub readonly number: Size,
  pub readonly sites: Labels,
  pub readonly names: Labels,
  starts: Box<Starts> = Box.of([margin; stretch_bytes + group_lines + 1]),
  // The labels that it had met before the current batch.
  earlier_sites: ProofOnly<Labeling> = proof_only([]),
  earlier_names: ProofOnly<Labeling> = proof_only([]),
}
  claim @starts[0] == margin and are_labels(@sites) and are_labels(@names)

spec fn are_labels(labels: Labels) -> Bool {
  every label in labels.all { is_label(label) }
}

pub fn Scanner.new(number: Size) -> Scanner {
  claim result.number == number and result.sites.all.is_empty() and result.names.all.is_empty()

  Scanner { number, sites: Labels.new(), names: Labels.new() }
}

inline fn known_label(labels: Labels, window: [u8], space_at: Int, end: Int) -> u32? {
  claim if result is some(number) {
    space_at < end <= window.size
      and window.get(space_at) == ' '
      and labels.all.get(number) == window[space_at + 1..end]
  }

  if end <= space_at or window[space_at] != ' ' { return none }
  if end - space_at > key_bytes { return labels.find(window, space_at, end) }
  labels.find_short(key_at(window, space_at, end))
}

// Reads a request from just after its "0x".
inline fn Scanner.usual_request(self, window: [u8], from: Int, end: Int) -> Request? {
  proved require 2 <= from <= window.size and window[from - 2] == '0' and window[from - 1] == 'x'
  claim if result is some(request) {
    request.site < @sites.all.size and any hex_count in 0..=16 {
      any count in 0..=8 {
        has_request(window, from - 2, hex_count, count, end, request.asked(@sites.all))
      }
    }
  }

  (address, hex_count) = digits.hex(window[from..from + 16])
  at = from + hex_count
  (size, count) = digits.decimal(window[at + 1..at + 9])
  if address == syntax.null or window[at] != ' ' or count == 0 { return none }
  request = Request { address, size, site: try known_label(@sites, window, at + 1 + count, end) }
  prove has_request(window, from - 2, hex_count, count, end, request.asked(@sites.all))
  request
}

// Reads a line that a group's passes have left, if it has single spaces and a known label.
inline fn Scanner.usual_entry(self, window: [u8], start: At, end: Int) -> Entry? {
  require window.size == window_bytes
  claim if result is some(entry) {
    @is_entry_of(entry, statement_of(line_in(window, start, end)))
  }

  if end <= start {
    proof reading.empty_line_is_blank()
    return :blank
  }

  text = window[start..]
  if text.starts_with("end ") {
    name = try known_label(@names, window, start + 3, end)
    proof reading.says_end(window, start, end)
    return :end(name)
  }

  if text.starts_with("begin ") {
    name = try known_label(@names, window, start + 5, end)
    proof reading.says_begin(window, start, end)
    return :begin(name)
  }

  if text.starts_with("alloc 0x") {
    request = try @usual_request(window, start + 8, end)
    proof any_alloc_is_read(window, start, end, request.asked(@sites.all))
    return :alloc(request)
  }

  if not text.starts_with("realloc 0x") { return none }
  (from, count) = digits.hex(text[10..26])
  if count == 0 or not text[10 + count..].starts_with(" 0x") { return none }
  request = try @usual_request(window, Int(start) + 13 + count, end)
  proof any_realloc_is_read(window, start, count, from, end, request.asked(@sites.all))
  :realloc(from, request)
}

fn number_label(edit labels: Labels, label: [u8], edit new: List<List<u8>>) -> u32 {
  claim labels.all.get(result) == label
  claim (labels.all == old labels.all and new == old new)
    or (labels.all == old labels.all + [label] and new == old new + [label])

  known = labels.count()
  number = labels.number(label)
  if number == known { new.push(copy label) }
  number
}

fn Scanner.number_request(edit self, request: syntax.Request, edit batch: Batch) -> Request {
  proved require is_label(request.site)

  site = number_label(edit @sites, request.site, edit batch.new_sites)
  Request { address: request.address, size: request.size, site }
}

fn Scanner.any_entry(edit self, line: [u8], edit batch: Batch) -> Entry {
  proved require @has_passed_on(batch)
  claim @is_entry_of(result, statement_of(line))
    and @goes_on_from(old self)
    and @has_passed_on(batch)
  claim batch == Batch { ..old batch, new_sites: batch.new_sites, new_names: batch.new_names }

  entry = syntax.parse(line) catch e { return :malformed(e) }
  match entry {
    :blank => :blank
    :begin(name) => :begin(number_label(edit @names, name, edit batch.new_names))
    :end(name) => :end(number_label(edit @names, name, edit batch.new_names))
    :alloc(request) => :alloc(@number_request(request, edit batch))
    :free(address) => :free(address)
    :realloc(from, request) => :realloc(from, @number_request(request, edit batch))
  }
}

// Reads a line that doesn't go in the columns. The rows before it say `said`.
inline fn Scanner.add_other(
  edit self,
  window: [u8],
  start: At,
  end: Int,
  row: Int,
  edit batch: Batch,
  said: ProofOnly<List<Statement>>,
) {
  proved require @has_read(batch, said) and row == said.size and has_rows(batch, row + 1)
  claim @has_read(batch, said + [statement_of(line_in(window, start, end))])
    and @goes_on_from(old self)
  claim batch.addresses == (old batch.addresses).with_item_at(row, other_line)
  claim (batch.scanner, batch.line_count, batch.sizes, batch.sites)
    == old (batch.scanner, batch.line_count, batch.sizes, batch.sites)

  entry = @usual_entry(window, start, end) else @any_entry(window[start..end], edit batch)
  batch.addresses[row] = other_line
  batch.others.push(entry)
  proof other_is_added(
    old self,
    old batch,
    self,
    batch,
    said,
    entry,
    statement_of(line_in(window, start, end)),
  )
}

// Adds the stretch's lines from `first` on, up to a group's worth.
inline fn Scanner.add_group(
  edit self,
  window: [u8],
  first: Size,
  lines: stretch.Lines,
  edit group: Group,
  edit batch: Batch,
  said: ProofOnly<List<Statement>>,
) {
  spec count = min(lines.count - first, group_lines)
  spec new = lines_in(window, old @starts[..], first, first + count)
  require window.size == window_bytes
  proved require are_starts(@starts[..], lines.count, window, @starts[lines.count])
    and first < lines.count <= stretch_bytes
  proved require @has_read(batch, said)
    and said.size == batch.line_count + first
    and has_rows(batch, said.size + group_lines)
  claim @has_read(batch, said + new)
    and @goes_on_from(old self)
    and has_same_shape(batch, old batch)

  (from, to) = (batch.line_count + first, batch.line_count + first + group_lines)
  real = u64.max_value() >> max(first + group_lines - lines.count, 0)
  proof low_bits_are_set(max(first + group_lines - lines.count, 0))
  starts = @starts[first..=first + group_lines]
  (allocs, frees) =
    group.read_addresses(window, starts, lines.has_returns, edit batch.addresses[from..to])

  usual_allocs = group.read_requests(
    window,
    starts,
    allocs & real,
    @sites,
    edit batch.sizes[from..to],
    edit batch.sites[from..to],
    proof_only(batch.addresses[from..to]),
  )

  var others = real & ~(usual_allocs | frees)
  proof rows_are_kept(old self, old batch, self, batch, said)
  prove every k in 0..count {
    statement_of(line_in(window, starts[k], group.ends[k])) == new[k]
  } by {
    ending_is_ignored(window, starts[k], group.ends[k], starts[k + 1])
  }

  prove every k in 0..count {
    has_bit(others, k) or is_usual_row(batch, from + k, new[k], @sites.all)
  }

  spec known = @sites.all
  spec var next = 0
  while others != 0 {
    invariant 0 <= next <= count and @has_read(batch, said + new[..next])
    invariant @goes_on_from(old self) and has_same_shape(batch, old batch)
    invariant every k in 0..group_lines {
      if next <= k < count {
        has_bit(others, k) or is_usual_row(batch, from + k, new[k], known)
      } else {
        not has_bit(others, k)
      }
    }

    line = masks.first_set_bit(others)
    others = masks.clear_first_set_bit(others)
    proof usual_rows_are_added(self, batch, said, new, next, line, known)
    @add_other(
      window,
      @starts[first + line],
      group.ends[line],
      from + line,
      edit batch,
      proof_only(said + new[..line]),
    )
    prove said + new[..line] + [new[line]] == said + new[..line + 1]
    spec next = line + 1
  }

  proof usual_rows_are_added(self, batch, said, new, next, count, known)
}

// Adds the lines that end in a stretch of `size` bytes, and returns how many bytes they have.
simd fn Scanner.add_stretch(
  edit self,
  window: [u8],
  size: Size,
  edit batch: Batch,
  said: ProofOnly<List<Statement>>,
) -> Int {
  require window.size == window_bytes, size <= stretch_bytes
  proved require has_no_feed(window, margin + size, margin + stretch_bytes)
  proved require @has_read(batch, said) and said.size == batch.line_count
  claim 0 <= batch.line_count - old batch.line_count <= result <= size
  claim result == 0 or window[margin + result - 1] == '\n'
  claim @has_added(
    old self,
    batch,
    old batch,
    said + statements_in(window[margin..margin + result]),
  )

  lines = stretch.find_lines(window, size, edit @starts)
  group_count = lines.count.ceil_div(group_lines)
  batch.make_room(group_count * group_lines)
  spec starts = @starts[..]
  var group = Group.new()
  for number in 0..group_count {
    invariant @has_read(
      batch,
      said + lines_in(window, starts, 0, min(number * group_lines, lines.count)),
    )

    first = number * group_lines
    spec done = lines_in(window, starts, 0, first)
    @add_group(window, first, lines, edit group, edit batch, proof_only(said + done))
  }

  proof lines_are_statements(window, starts, lines.count, lines.count)
  spec filled = batch
  batch.line_count += lines.count
  proof rows_are_kept(self, filled, self, batch, said + lines_in(window, starts, 0, lines.count))
  @starts[lines.count] - margin
}

// Adds the lines that end in the stretch from `at`, and returns how many bytes they have.
fn Scanner.add_lines(
  edit self,
  text: [u8],
  at: Size,
  edit batch: Batch,
  said: ProofOnly<List<Statement>>,
) -> Int {
  require at <= text.size
  proved require @has_read(batch, said) and said.size == batch.line_count
  claim 0 <= batch.line_count - old batch.line_count <= result <= text.size - at
  claim result == 0 or text[at + result - 1] == '\n'
  claim @has_added(old self, batch, old batch, said + statements_in(text[at..at + result]))

  if text.slice(at - margin, at - margin + window_bytes) is some(window) {
    return @add_stretch(window, stretch_bytes, edit batch, said)
  }

  near_an_end = text[at..].first_items(stretch_bytes)
  var window = [u8(0); window_bytes]
  window[margin..margin + near_an_end.size].copy_from(near_an_end)
  @add_stretch(window, near_an_end.size, edit batch, said)
}

// Adds a line that's longer than a stretch, or has no line feed.
fn Scanner.add_long_line(
  edit self,
  line: [u8],
  edit batch: Batch,
  said: ProofOnly<List<Statement>>,
) {
  proved require @has_read(batch, said) and said.size == batch.line_count
  claim @has_added(old self, batch, old batch, said + [statement_of(line)])

  entry = @any_entry(line, edit batch)
  batch.make_room(1)
  batch.addresses[batch.line_count] = other_line
  batch.others.push(entry)
  batch.line_count += 1
  proof other_is_added(old self, old batch, self, batch, said, entry, statement_of(line))
}

// Puts the lines of `text` in the batch, in place of what it held. The last needs no line feed.
pub fn Scanner.scan(edit self, text: [u8], edit batch: Batch) {
  claim never panics except [labels.too_many_labels]

  // Each line comes out as the parser reads it, and each new label is passed on.
  claim batch.statements(@sites.all, @names.all) == statements_in(text)
  claim @sites.all == old @sites.all + batch.new_sites
    and @names.all == old @names.all + batch.new_names
  claim @number == old @number and batch.scanner == @number
  claim batch.may_be_cut_off == passage_in(text).may_be_cut_off

  (batch.scanner, batch.line_count, batch.new_sites, batch.new_names) = (@number, 0, [], [])
  (@earlier_sites, @earlier_names) = (@sites.all, @names.all)
  batch.others.clear()
  batch.make_room(0)

  spec var said = List<Statement>()
  var at = 0
  while at < text.size {
    invariant @has_read(batch, said)
      and said + statements_in(text[min(at, text.size)..]) == statements_in(text)

    taken = @add_lines(text, at, edit batch, proof_only(said))
    proof reading.pieces_follow_on(text[at..], taken)
    spec said = said + statements_in(text[at..at + taken])
    at += taken
    if taken == 0 {
      line = text[at..][..text[at..].find('\n') else text.size - at]
      @add_long_line(line, edit batch, proof_only(said))
      spec said = said + [statement_of(line)]
      at += line.size + 1
    }
  }

  batch.may_be_cut_off = not text.ends_with("\n") and batch.ends_with_event()
}
