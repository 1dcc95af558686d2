// What a trace's text says, going by the parser. The scanner is proved against this.
import ./digits { starts_with_number }
import ./ledger { Asked, Ledger, Passage, Statement, lines_follow_on }
import ./results { Error }
import ./syntax { Address, is_label, null }

spec fn asked_in(request: syntax.Request) -> Asked {
  Asked { address: request.address, size: request.size, site: request.site }
}

pub spec fn statement_of(line: [u8]) -> Statement {
  opaque
  if line.size > 1 << 48 { return :malformed }  // No text in memory is that long.
  entry = syntax.parse(line) catch _ { return :malformed }
  match entry {
    :blank => :blank
    :begin(name) => :begin(name)
    :end(name) => :end(name)
    :alloc(request) => :alloc(asked_in(request))
    :free(address) => :free(address)
    :realloc(from, request) => :realloc(from, asked_in(request))
  }
}

// The last line needs no line feed.
pub spec fn statements_in(text: [u8]) -> [Statement] {
  decreases text.size

  if text.is_empty() { return [] }
  end = text.find('\n') else return [statement_of(text)]
  [statement_of(text[..end])] + statements_in(text[end + 1..])
}

pub spec fn passage_in(text: [u8]) -> Passage {
  statements = statements_in(text)
  has_open_line = not text.is_empty() and text.last() != '\n'
  Passage { statements, may_be_cut_off: has_open_line and statements.last() != :blank }
}

// A text can be read in pieces of whole lines.
pub proof fn pieces_follow_on(text: [u8], cut: Int) {
  require 0 <= cut <= text.size, cut == 0 or cut == text.size or text[cut - 1] == '\n'
  decreases cut
  claim statements_in(text) == statements_in(text[..cut]) + statements_in(text[cut..])

  if 0 < cut < text.size and text.find('\n') is some(end) {
    pieces_follow_on(text[end + 1..], cut - end - 1)
  }
}

// A ledger can take a text in such pieces too, and the first fault in a piece is the text's first.
pub proof fn piece_follows_on(ledger: Ledger, text: [u8], from: Int, to: Int) {
  require 0 <= from <= to <= text.size
  require from == 0 or from == text.size or text[from - 1] == '\n'
  require to == 0 or to == text.size or text[to - 1] == '\n'

  spec before = ledger.after_reading(passage_in(text[..from]))
  spec piece = passage_in(text[from..to])
  claim identical(before.after_reading(piece), ledger.after_reading(passage_in(text[..to])))
  claim every error: Error {
    if before.refuses(piece, error) { ledger.refuses(passage_in(text), error) }
  } by {
    done = statements_in(text[..from]).size
    if before.refuses(piece, error) {
      lines_follow_on(ledger, statements_in(text), done, error.line - ledger.lines - 1)
    }
  }

  pieces_follow_on(text[..to], from)
  lines_follow_on(
    ledger,
    statements_in(text[..to]),
    statements_in(text[..from]).size,
    statements_in(text[..to]).size,
  )
}

pub proof fn return_is_ignored(line: [u8]) {
  require 0 < line.size <= 1 << 48, line[line.size - 1] == '\r'
  claim statement_of(line) == statement_of(line[..line.size - 1])

  prove line.trim() == line[..line.size - 1].trim()
}

pub proof fn empty_line_is_blank() { claim statement_of([]) == :blank }

// From `at`, the window has "0x" and then `count` digits of this address.
pub spec fn has_hex(window: [u8], at: Int, count: Int, address: Address) -> Bool {
  0 <= at <= window.size - 18
    and window[at] == '0'
    and window[at + 1] == 'x'
    and count > 0
    and starts_with_number(window[at + 2..at + 18], 16, address, count)
}

// From `at` to `end`, the window has a usual request, whose numbers have these counts of digits.
pub spec fn has_request(
  window: [u8],
  at: Int,
  hex_count: Int,
  count: Int,
  end: Int,
  asked: Asked,
) -> Bool {
  first = at + 2 + hex_count
  second = first + 1 + count
  has_hex(window, at, hex_count, asked.address)
    and asked.address != null
    and count > 0
    and second < end <= window.size
    and first + 9 <= window.size
    and window[first] == ' '
    and starts_with_number(window[first + 1..first + 9], 10, asked.size, count)
    and window[second] == ' '
    and asked.site == window[second + 1..end]
    and is_label(asked.site)
}

pub spec fn has_word(window: [u8], start: Int, word: [u8]) -> Bool {
  window.size <= 1 << 48
    and 0 <= start <= window.size - word.size
    and window[start..start + word.size] == word
}

pub proof fn says_alloc(
  window: [u8],
  start: Int,
  hex_count: Int,
  count: Int,
  end: Int,
  asked: Asked,
) {
  require has_word(window, start, "alloc "),
    has_request(window, start + 6, hex_count, count, end, asked)
  claim statement_of(window[start..end]) == :alloc(asked)

  syntax.alloc_is_read(
    window[start..end],
    2 + hex_count,
    3 + hex_count + count,
    asked.address,
    asked.size,
  )
}

pub proof fn says_free(window: [u8], start: Int, count: Int, address: Address) {
  require has_word(window, start, "free "), has_hex(window, start + 5, count, address)
  claim statement_of(window[start..start + 7 + count]) == :free(address)

  syntax.free_is_read(window[start..start + 7 + count], address)
}

pub proof fn says_realloc(
  window: [u8],
  start: Int,
  from_count: Int,
  from: Address,
  hex_count: Int,
  count: Int,
  end: Int,
  asked: Asked,
) {
  spec gap = 10 + from_count

  require has_word(window, start, "realloc "), has_hex(window, start + 8, from_count, from)
  require has_request(window, start + gap + 1, hex_count, count, end, asked),
    window[start + gap] == ' '

  claim statement_of(window[start..end]) == :realloc(from, asked)

  syntax.realloc_is_read(
    window[start..end],
    gap,
    from,
    2 + hex_count,
    3 + hex_count + count,
    asked.address,
    asked.size,
  )
}

pub proof fn says_begin(window: [u8], start: Int, end: Int) {
  require has_word(window, start, "begin "),
    start + 6 <= end <= window.size,
    is_label(window[start + 6..end])
  claim statement_of(window[start..end]) == :begin(window[start + 6..end])

  syntax.begin_is_read(window[start..end])
}

pub proof fn says_end(window: [u8], start: Int, end: Int) {
  require has_word(window, start, "end "),
    start + 4 <= end <= window.size,
    is_label(window[start + 4..end])
  claim statement_of(window[start..end]) == :end(window[start + 4..end])

  syntax.end_is_read(window[start..end])
}
