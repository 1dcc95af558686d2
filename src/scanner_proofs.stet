// The terms and the lemmas of the proof that the scanner agrees with the parser.
part of scanner

spec fn line_in(window: [u8], start: Int, end: Int) -> [u8] {
  if 0 <= start <= end <= window.size { window[start..end] } else { [] }
}

// What some of a stretch's lines say.
spec fn lines_in(window: [u8], starts: [At], from: Int, to: Int) -> [Statement] {
  opaque

  claim result.size == max(to - from, 0)
  claim every k, statement in result { statement == line_says(window, starts, from + k) }

  range_list(from, to).map(line => line_says(window, starts, line))
}

spec fn line_says(window: [u8], starts: [At], line: Int) -> Statement {
  statement_of(
    line_in(window, starts.get(line) else margin, (starts.get(line + 1) else margin) - 1)
  )
}

// The entry says this, and its labels are ones that the scanner has met.
spec fn Scanner.is_entry_of(self, entry: Entry, statement: Statement) -> Bool {
  entry.statement(@sites.all, @names.all) == statement and match entry {
    :begin(name) | :end(name) => name < @names.all.size
    :alloc(request) | :realloc(_, request) => request.site < @sites.all.size
    :blank | :free(_) | :malformed(_) => true
  }
}

spec fn Scanner.has_passed_on(self, batch: Batch) -> Bool {
  @sites.all == @earlier_sites + batch.new_sites and @names.all == @earlier_names + batch.new_names
}

spec fn has_rows(batch: Batch, count: Int) -> Bool {
  count <= batch.addresses.size and count <= batch.sizes.size and count <= batch.sites.size
}

// The batch's first rows say this, and have all of its `others`.
spec fn Scanner.has_said(self, batch: Batch, said: [Statement]) -> Bool {
  opaque
  batch.others_before(said.size) == batch.others.size and every row, statement in said {
    @is_entry_of(batch.entry_at(row), statement)
      and (batch.addresses.get(row) != other_line or batch.others_before(row) < batch.others.size)
  }
}

spec fn Scanner.has_read(self, batch: Batch, said: [Statement]) -> Bool {
  has_rows(batch, said.size) and @has_said(batch, said) and @has_passed_on(batch)
}

spec fn Scanner.knows_all_of(self, before: Scanner) -> Bool {
  before.sites.all.is_prefix_of(@sites.all)
    and before.names.all.is_prefix_of(@names.all)
    and (@number, @earlier_sites, @earlier_names)
      == (before.number, before.earlier_sites, before.earlier_names)
}

// It's in the same stretch.
spec fn Scanner.goes_on_from(self, before: Scanner) -> Bool {
  @knows_all_of(before) and identical(@starts, before.starts)
}

spec fn Scanner.has_added(
  self,
  before: Scanner,
  batch: Batch,
  earlier: Batch,
  said: [Statement],
) -> Bool {
  @has_read(batch, said)
    and said.size == batch.line_count
    and @knows_all_of(before)
    and batch.scanner == earlier.scanner
}

spec fn has_same_shape(batch: Batch, before: Batch) -> Bool {
  (batch.scanner, batch.line_count, batch.addresses.size, batch.sizes.size, batch.sites.size)
    == (
      before.scanner,
      before.line_count,
      before.addresses.size,
      before.sizes.size,
      before.sites.size,
    )
}

spec fn have_same_rows(batch: Batch, before: Batch, count: Int) -> Bool {
  has_rows(batch, count) and has_rows(before, count) and every row in 0..count {
    batch.addresses[row] == before.addresses[row]
      and batch.sizes[row] == before.sizes[row]
      and batch.sites[row] == before.sites[row]
  }
}

// The row's columns say this.
spec fn is_usual_row(batch: Batch, row: Int, statement: Statement, sites: Labeling) -> Bool {
  row >= 0
    and has_rows(batch, row + 1)
    and batch.addresses[row] != other_line
    and if batch.sizes[row] < 0 {
      statement == :free(batch.addresses[row])
    } else {
      batch.sites[row] < sites.size
        and statement == :alloc(Asked {
          address: batch.addresses[row],
          size: Int(batch.sizes[row]),
          site: sites[batch.sites[row]],
        })
    }
}

proof fn any_alloc_is_read(window: [u8], start: At, end: Int, asked: Asked) {
  require has_word(window, start, "alloc ")
  require any hex_count in 0..=16 {
    any count in 0..=8 { has_request(window, start + 6, hex_count, count, end, asked) }
  }

  claim says(window, start, end, :alloc(asked))

  prove every hex_count in 0..=16 {
    every count in 0..=8 {
      if has_request(window, start + 6, hex_count, count, end, asked) {
        says(window, start, end, :alloc(asked))
      }
    }
  } by {
    if has_request(window, start + 6, hex_count, count, end, asked) {
      reading.says_alloc(window, start, hex_count, count, end, asked)
    }
  }
}

proof fn any_realloc_is_read(
  window: [u8],
  start: At,
  from_count: Int,
  from: u64,
  end: Int,
  asked: Asked,
) {
  spec at = start + 11 + from_count

  require has_word(window, start, "realloc "),
    has_hex(window, start + 8, from_count, from),
    window.get(at - 1) == ' '
  require any hex_count in 0..=16 {
    any count in 0..=8 { has_request(window, at, hex_count, count, end, asked) }
  }

  claim says(window, start, end, :realloc(from, asked))

  prove every hex_count in 0..=16 {
    every count in 0..=8 {
      if has_request(window, at, hex_count, count, end, asked) {
        says(window, start, end, :realloc(from, asked))
      }
    }
  } by {
    if has_request(window, at, hex_count, count, end, asked) {
      reading.says_realloc(window, start, from_count, from, hex_count, count, end, asked)
    }
  }
}

proof fn low_bits_are_set(spare: Int) {
  require 0 <= spare < 64
  claim every k in 0..64 { has_bit(u64.max_value() >> spare, k) == (k < 64 - spare) } by bits
}

proof fn ending_is_ignored(window: [u8], start: Int, end: Int, next: Int) {
  require window.size == window_bytes, 0 <= start < next <= window.size, is_end(end, window, next)
  claim statement_of(line_in(window, start, end)) == statement_of(window[start..next - 1])

  if start <= end < next - 1 { reading.return_is_ignored(window[start..next - 1]) }
}

proof fn rows_are_kept(
  before: Scanner,
  earlier: Batch,
  scanner: Scanner,
  batch: Batch,
  said: [Statement],
) {
  require before.has_said(earlier, said), scanner.knows_all_of(before)
  require have_same_rows(batch, earlier, said.size), batch.others == earlier.others
  claim scanner.has_said(batch, said)

  prove every row in 0..=said.size { batch.others_before(row) == earlier.others_before(row) }
}

proof fn other_is_added(
  before: Scanner,
  earlier: Batch,
  scanner: Scanner,
  batch: Batch,
  said: [Statement],
  entry: Entry,
  statement: Statement,
) {
  require before.has_said(earlier, said), scanner.knows_all_of(before)
  require have_same_rows(batch, earlier, said.size), batch.addresses.get(said.size) == other_line
  require batch.others == earlier.others + [entry], scanner.is_entry_of(entry, statement)
  claim scanner.has_said(batch, said + [statement])

  prove every row in 0..=said.size { batch.others_before(row) == earlier.others_before(row) }
}

proof fn usual_rows_are_added(
  scanner: Scanner,
  batch: Batch,
  said: [Statement],
  new: [Statement],
  from: Int,
  to: Int,
  sites: Labeling,
) {
  require 0 <= from <= to <= new.size, sites.is_prefix_of(scanner.sites.all)
  require scanner.has_said(batch, said + new[..from])
  require every k in from..to { is_usual_row(batch, said.size + k, new[k], sites) }
  decreases to
  claim scanner.has_said(batch, said + new[..to])

  if to > from {
    usual_rows_are_added(scanner, batch, said, new, from, to - 1, sites)
    prove scanner.is_entry_of(batch.entry_at(said.size + to - 1), new[to - 1])
  }
}

proof fn lines_are_statements(window: [u8], starts: [At], count: Int, done: Int) {
  require 0 <= done <= count < starts.size, are_starts(starts, count, window, starts[count])
  decreases done
  claim margin <= starts[done] <= window.size
  claim lines_in(window, starts, 0, done) == statements_in(window[margin..starts[done]])

  if done > 0 {
    lines_are_statements(window, starts, count, done - 1)
    reading.pieces_follow_on(window[margin..starts[done]], starts[done - 1] - margin)
  }
}
