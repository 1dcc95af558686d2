// Reads the usual allocs and frees in a few kilobytes of a trace: those that have single spaces, a
// hex address and a short label that has been met before.
//
// It makes several short passes, so that none has to guess whether an alloc or a free comes next,
// and the addresses of many lines can be worked out at once.
import masks
import ./batch { free_line }
import ./digits { HexCount, starts_with_number }
import ./labels { Labels, is_key_of, key_at, key_bytes }
import ./ledger { Asked, Statement }
import ./numbering { Labeling }
import ./reading { has_hex, has_word, says_alloc, says_free, statement_of }
import ./syntax { Address, is_label }

pub const stretch_bytes = 16_384

// A window holds a stretch at `margin`, and has room for a pass to read a little past any line.
pub const margin = 64
pub const window_bytes = stretch_bytes + 4 * margin

// An offset in a window.
pub type At = u16 where margin <= it <= stretch_bytes + 2 * margin

// Lines are taken in groups, which have a mask with a bit for each.
pub const group_lines = 64

// Where each line starts. What follows the last is left over, and fills out its group.
pub type Starts = [At; stretch_bytes + group_lines + 1]

pub data Lines { count: Size, has_returns: Bool }

pub spec fn has_no_feed(text: [u8], from: Int, to: Int) -> Bool {
  0 <= from <= to <= text.size and every at in from..to { text[at] != '\n' }
}

// Just `count` lines end before `end`, and these are where they and the one after them start.
pub spec fn are_starts(starts: [At], count: Int, window: [u8], end: Int) -> Bool {
  0 <= count < starts.size
    and starts[0] == margin
    and count <= starts[count] - margin
    and has_no_feed(window, starts[count], end)
    and every line in 0..count {
      starts[line + 1] <= starts[count]
        and has_no_feed(window, starts[line], starts[line + 1] - 1)
        and window[starts[line + 1] - 1] == '\n'
    }
}

// The mask has the line feeds among the 64 bytes at `at` that come after the first `count` lines,
// and those bring them to `found`.
spec fn are_left(feeds: u64, found: Int, starts: [At], count: Int, window: [u8], at: Int) -> Bool {
  0 <= count < starts.size
    and count + feeds.count_ones() == found
    and starts[count] <= at + 64 <= window.size
    and at >= 0
    and are_starts(starts, count, window, max(at, starts[count]))
    and every k in 0..64 {
      has_bit(feeds, k) == (at + k >= starts[count] and window[at + k] == '\n')
    }
}

proof fn one_bit_fewer(mask: u64) {
  claim masks.clear_first_set_bit(mask).count_ones() == mask.count_ones() - Int(mask != 0) by bits
  claim (mask.count_ones() == 0) == (mask == 0) by bits
}

// Finds the lines that end in the stretch. If that's shorter than usual, zeros have to follow it.
pub simd fn find_lines(window: [u8], size: Size, edit starts: Starts) -> Lines {
  require window.size == window_bytes, size <= stretch_bytes
  proved require starts[0] == margin and has_no_feed(window, margin + size, margin + stretch_bytes)
  claim are_starts(starts, result.count, window, margin + size)

  var count: Size = 0, returns = [u8(0); 64]
  for chunk in 0..size.ceil_div(64) {
    invariant are_starts(starts, count, window, margin + 64 * chunk)

    at = margin + 64 * chunk
    for k in 0..64 {
      returns[k] |= if window[at + k] == '\r' { 0xff } else { 0 }
    }

    var feeds = masks.bitmask_x64(k => window[at + k] == '\n')
    found = count + feeds.count_ones()

    // Writing a few too many is quicker than a loop whose end can't be predicted.
    loop {
      invariant are_left(feeds, found, starts, count, window, at)

      for k in 0..4 {
        invariant are_left(feeds, found, starts, min(count + k, found), window, at)

        proof one_bit_fewer(feeds)
        starts[count + 1 + k] = u16(at + 1 + masks.first_set_bit(feeds))
        feeds = masks.clear_first_set_bit(feeds)
      }

      proof one_bit_fewer(feeds)
      if feeds == 0 { break }
      count += 4
    }

    count = found
  }

  Lines { count, has_returns: masks.bitmask_x64(k => returns[k] != 0) != 0 }
}

type End = u16 where margin - 2 <= it <= stretch_bytes + 2 * margin

// What the passes have found in a group's lines.
pub type Group {
  pub readonly ends: [End; group_lines] = [margin; group_lines],  // Before any carriage return.
  heads: [u64; group_lines] = [0; group_lines],
  digits: [u8; 16 * group_lines] = [0; 16 * group_lines],
  digit_counts: [HexCount; group_lines] = [0; group_lines],
  keys: [u8; key_bytes * group_lines] = [0; key_bytes * group_lines],
}

pub fn Group.new() -> Group { Group {} }

const alloc_head = "alloc 0x".bytes.load_le64_padded()
const free_head = "free 0x".bytes.load_le64_padded()

proof fn heads_are_words(window: [u8], start: At) {
  require window.size == window_bytes

  spec head = window.load_le64(start)
  claim if head == alloc_head {
    head & 1 == 1
      and has_word(window, start, "alloc ")
      and window[start + 6] == '0'
      and window[start + 7] == 'x'
  }

  claim if head <<% 8 == free_head <<% 8 {
    head & 1 == 0
      and has_word(window, start, "free ")
      and window[start + 5] == '0'
      and window[start + 6] == 'x'
  }
}

// The line ends at the line feed before `next`, or at a carriage return before that.
pub spec fn is_end(end: Int, window: [u8], next: Int) -> Bool {
  end == next - 1 or (end == next - 2 and window.get(end) == '\r')
}

// The line starts as a usual alloc of this address does.
pub spec fn Group.starts_alloc(
  self,
  line: masks.Lane64,
  window: [u8],
  start: At,
  address: Address,
) -> Bool {
  address != syntax.null
    and has_word(window, start, "alloc ")
    and has_hex(window, start + 6, @digit_counts[line], address)
}

// What's in the window from `start` to `end` says this.
pub spec fn says(window: [u8], start: Int, end: Int, statement: Statement) -> Bool {
  0 <= start <= end <= window.size and statement_of(window[start..end]) == statement
}

spec fn digits_at(window: [u8], start: At) -> [u8] {
  require window.size == window_bytes

  at = start + 7 + Int(window.load_le64(start) & 1)
  window[at..at + 16]
}

// Reads each line's address. Returns the lines that start as a usual alloc does, and those that are
// a usual free.
pub simd fn Group.read_addresses(
  edit self,
  window: [u8],
  starts: [At],
  has_returns: Bool,
  edit addresses: [Address],
) -> (u64, u64) {
  require window.size == window_bytes, starts.size == group_lines + 1
  require addresses.size == group_lines
  claim every line in 0..group_lines { is_end(@ends[line], window, starts[line + 1]) }
  claim every line in 0..group_lines {
    not has_bit(result.0, line) or @starts_alloc(line, window, starts[line], addresses[line])
  }

  claim every line in 0..group_lines {
    if has_bit(result.1, line) {
      not has_bit(result.0, line)
        and addresses[line] != syntax.null
        and says(window, starts[line], @ends[line], :free(addresses[line]))
    }
  }

  for line in 0..group_lines {
    invariant every done in 0..line {
      @heads[done] == window.load_le64(starts[done])
        and @digits[16 * done..16 * done + 16] == digits_at(window, starts[done])
    }

    head = window.load_le64(starts[line])
    @heads[line] = head
    at = starts[line] + 7 + Int(head & 1)  // 'a' is odd, and 'f' is even.
    @digits[16 * line..16 * line + 16].copy_from(window[at..at + 16])
  }

  for line in 0..group_lines { @ends[line] = starts[line + 1] - 1 }
  if has_returns {
    for line in 0..group_lines {
      @ends[line] = starts[line + 1] - 1 - u16(window[starts[line + 1] - 2] == '\r')
    }
  }

  for part in 0..group_lines / 8 {
    invariant every done in 0..8 * part {
      starts_with_number(
        @digits[16 * done..16 * done + 16],
        16,
        addresses[done],
        @digit_counts[done],
      )
    }

    digits.eight_hex(
      @digits.chunk(part, 128),
      edit addresses.chunk(part, 8),
      edit @digit_counts.chunk(part, 8),
    )
  }

  has_address = masks.bitmask_x64(k => addresses[k] != syntax.null)
  allocs = masks.bitmask_x64(k => @heads[k] == alloc_head)
  frees = masks.bitmask_x64(k => @heads[k] <<% 8 == free_head <<% 8)
  ends_there = masks.bitmask_x64(k => starts[k] + 7 + u16(@digit_counts[k]) == @ends[k])
  prove every line in 0..group_lines {
    if addresses[line] != syntax.null {
      (@heads[line] != alloc_head or @starts_alloc(line, window, starts[line], addresses[line]))
        and if @heads[line] <<% 8 == free_head <<% 8 {
          @heads[line] != alloc_head
            and says(
              window,
              starts[line],
              starts[line] + 7 + @digit_counts[line],
              :free(addresses[line]),
            )
        }
    }
  } by {
    heads_are_words(window, starts[line])
    if addresses[line] != syntax.null and @heads[line] <<% 8 == free_head <<% 8 {
      says_free(window, starts[line], @digit_counts[line], addresses[line])
    }
  }

  (allocs & has_address, frees & has_address & ends_there)
}

// The line is an alloc of this address and size, if what its key is of is a label.
spec fn is_keyed(
  key: [u8],
  window: [u8],
  start: At,
  end: End,
  address: Address,
  size: i32,
) -> Bool {
  opaque
  size >= 0 and end <= window.size and any space_at in 0..end {
    site = window[space_at + 1..end]
    is_key_of(key, site)
      and (not is_label(site)
        or says(window, start, end, :alloc(Asked { address, size: Int(size), site })))
  }
}

// Reads an alloc's size and its label's key, unless the rest of its line isn't usual.
inline fn read_size_and_key(
  window: [u8],
  start: At,
  hex_count: HexCount,
  end: End,
  edit size: i32,
  edit key: [u8],
  address: ProofOnly<Address>,
) -> Bool {
  require window.size == window_bytes, key.size == key_bytes
  proved require address != syntax.null
    and has_word(window, start, "alloc ")
    and has_hex(window, start + 6, hex_count, address)
  claim not result or is_keyed(key, window, start, end, address, size)

  at = Int(start) + 8 + hex_count
  (value, count) = digits.decimal(window[at + 1..at + 9])
  space_at = at + 1 + count
  if count == 0 or window[at] != ' ' or window[space_at] != ' ' { return false }
  if not (0 < end - space_at <= key_bytes) { return false }
  size = i32(value)
  key.copy_from(key_at(window, space_at, end))
  spec site = window[space_at + 1..end]
  proof if is_label(site) {
    says_alloc(window, start, hex_count, count, end, Asked { address, size: value, site })
  }

  true
}

// The line is an alloc of this address and size, at the site that has this number.
pub spec fn says_request(
  window: [u8],
  start: At,
  end: End,
  address: Address,
  size: i32,
  site: u32,
  known: Labeling,
) -> Bool {
  address != syntax.null
    and size >= 0
    and site < known.size
    and says(window, start, end, :alloc(Asked { address, size: Int(size), site: known[site] }))
}

// Reads the size and the site of each of `allocs`, and returns those that are usual to their end.
pub simd fn Group.read_requests(
  edit self,
  window: [u8],
  starts: [At],
  allocs: u64,
  known: Labels,
  edit sizes: [i32],
  edit sites: [u32],
  addresses: ProofOnly<List<Address>>,
) -> u64 {
  require window.size == window_bytes, starts.size == group_lines + 1
  require sizes.size == group_lines, sites.size == group_lines

  // Only labels that `syntax.parse` gave are known, so one that's found has no blanks around it.
  proved require addresses.size == group_lines and every label in known.all { is_label(label) }
  proved require every line in 0..group_lines {
    not has_bit(allocs, line) or @starts_alloc(line, window, starts[line], addresses[line])
  }

  claim @ends == old @ends
  claim every line in 0..group_lines {
    (has_bit(allocs, line) or sizes[line] == free_line)
      and if has_bit(result, line) {
        has_bit(allocs, line)
          and says_request(
            window,
            starts[line],
            @ends[line],
            addresses[line],
            sizes[line],
            sites[line],
            known.all,
          )
      }
  }

  sizes.fill(free_line)
  sites.fill(0)
  var usual = allocs, left = allocs
  while left != 0 {
    invariant every k in 0..group_lines {
      key = @keys[key_bytes * k..key_bytes * k + key_bytes]
      (has_bit(allocs, k)
          or (sizes[k] == free_line and not has_bit(left, k) and not has_bit(usual, k)))
        and (not has_bit(usual, k)
          or has_bit(left, k)
          or is_keyed(key, window, starts[k], @ends[k], addresses[k], sizes[k]))
    }

    line = masks.first_set_bit(left)
    left = masks.clear_first_set_bit(left)
    is_read = read_size_and_key(
      window,
      starts[line],
      @digit_counts[line],
      @ends[line],
      edit sizes[line],
      edit @keys.chunk(line, key_bytes),
      proof_only(addresses[line]),
    )
    if not is_read { usual &= ~(u64(1) << line) }
  }

  left = usual
  spec keyed = usual
  while left != 0 {
    invariant every k in 0..group_lines {
      (has_bit(keyed, k) or (not has_bit(left, k) and not has_bit(usual, k)))
        and (not has_bit(usual, k)
          or has_bit(left, k)
          or says_request(window, starts[k], @ends[k], addresses[k], sizes[k], sites[k], known.all))
    }

    line = masks.first_set_bit(left)
    left = masks.clear_first_set_bit(left)
    if known.find_short(@keys.chunk(line, key_bytes)) is some(site) {
      sites[line] = site
    } else {
      usual &= ~(u64(1) << line)
    }
  }

  usual
}
