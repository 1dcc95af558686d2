// Reads the usual allocs and frees in a few kilobytes of a trace: those that have single spaces, a
// hex address and a short label that has been met before.
//
// It makes several short passes, so that none has to guess whether an alloc or a free comes next,
// and the addresses of many lines can be worked out at once.
import masks
import ./batch { free_line }
import ./digits { HexCount }
import ./labels { Labels, key_at, key_bytes }
import ./syntax { Address }

pub const stretch_bytes = 16_384

// A window holds a stretch at `margin`, and has room for a pass to read a little past any line.
pub const margin = 64
pub const window_bytes = stretch_bytes + 4 * margin

// An offset in a window.
pub type At = u16 where margin <= it <= stretch_bytes + 2 * margin

// Lines are taken in groups, which have a mask with a bit for each.
pub const group_lines = 64

// Where each line starts. What follows the last is left over, and fills out its group.
pub type Starts = [At; stretch_bytes + group_lines + 1]

pub data Lines { count: Size, has_returns: Bool }

pub spec fn has_no_feed(text: [u8], from: Int, to: Int) -> Bool {
  0 <= from <= to <= text.size and every at in from..to { text[at] != '\n' }
}

// Just `count` lines end before `end`, and these are where they and the one after them start.
pub spec fn are_starts(starts: [At], count: Int, window: [u8], end: Int) -> Bool {
  0 <= count < starts.size
    and starts[0] == margin
    and count <= starts[count] - margin
    and has_no_feed(window, starts[count], end)
    and every line in 0..count {
      starts[line + 1] <= starts[count]
        and has_no_feed(window, starts[line], starts[line + 1] - 1)
        and window[starts[line + 1] - 1] == '\n'
    }
}

// The mask has the line feeds among the 64 bytes at `at` that come after the first `count` lines,
// and those bring them to `found`.
spec fn are_left(feeds: u64, found: Int, starts: [At], count: Int, window: [u8], at: Int) -> Bool {
  0 <= count < starts.size
    and count + feeds.count_ones() == found
    and starts[count] <= at + 64 <= window.size
    and at >= 0
    and are_starts(starts, count, window, max(at, starts[count]))
    and every k in 0..64 {
      has_bit(feeds, k) == (at + k >= starts[count] and window[at + k] == '\n')
    }
}

proof fn one_bit_fewer(mask: u64) {
  claim masks.clear_first_set_bit(mask).count_ones() == mask.count_ones() - Int(mask != 0) by bits
  claim (mask.count_ones() == 0) == (mask == 0) by bits
}

// Finds the lines that end in the stretch. If that's shorter than usual, zeros have to follow it.
pub simd fn find_lines(window: [u8], size: Size, edit starts: Starts) -> Lines {
  require window.size == window_bytes, size <= stretch_bytes
  proved require starts[0] == margin and has_no_feed(window, margin + size, margin + stretch_bytes)
  claim are_starts(starts, result.count, window, margin + size)

  var count: Size = 0, returns = [u8(0); 64]
  for chunk in 0..size.ceil_div(64) {
    invariant are_starts(starts, count, window, margin + 64 * chunk)

    at = margin + 64 * chunk
    for k in 0..64 {
      returns[k] |= if window[at + k] == '\r' { 0xff } else { 0 }
    }

    var feeds = masks.bitmask_x64(k => window[at + k] == '\n')
    found = count + feeds.count_ones()

    // Writing a few too many is quicker than a loop whose end can't be predicted.
    loop {
      invariant are_left(feeds, found, starts, count, window, at)

      for k in 0..4 {
        invariant are_left(feeds, found, starts, min(count + k, found), window, at)

        proof one_bit_fewer(feeds)
        starts[count + 1 + k] = u16(at + 1 + masks.first_set_bit(feeds))
        feeds = masks.clear_first_set_bit(feeds)
      }

      proof one_bit_fewer(feeds)
      if feeds == 0 { break }
      count += 4
    }

    count = found
  }

  Lines { count, has_returns: masks.bitmask_x64(k => returns[k] != 0) != 0 }
}

type End = u16 where margin - 2 <= it <= stretch_bytes + 2 * margin

// What the passes have found in a group's lines.
pub type Group {
  pub readonly ends: [End; group_lines] = [margin; group_lines],  // Before any carriage return.
  heads: [u64; group_lines] = [0; group_lines],
  digits: [u8; 16 * group_lines] = [0; 16 * group_lines],
  digit_counts: [HexCount; group_lines] = [0; group_lines],
  keys: [u8; key_bytes * group_lines] = [0; key_bytes * group_lines],
}

pub fn Group.new() -> Group { Group {} }

const alloc_head = "alloc 0x".bytes.load_le64_padded()
const free_head = "free 0x".bytes.load_le64_padded()

// Reads each line's address. Returns the lines that start as a usual alloc does, and those that are
// a usual free.
pub simd fn Group.read_addresses(
  edit self,
  window: [u8],
  starts: [At],
  has_returns: Bool,
  edit addresses: [Address],
) -> (u64, u64) {
  require window.size == window_bytes, starts.size == group_lines + 1
  require addresses.size == group_lines

  for line in 0..group_lines {
    head = window.load_le64(starts[line])
    @heads[line] = head
    at = starts[line] + 7 + Int(head & 1)  // 'a' is odd, and 'f' is even.
    @digits[16 * line..16 * line + 16].copy_from(window[at..at + 16])
  }

  for line in 0..group_lines { @ends[line] = starts[line + 1] - 1 }
  if has_returns {
    for line in 0..group_lines {
      @ends[line] = starts[line + 1] - 1 - u16(window[starts[line + 1] - 2] == '\r')
    }
  }

  for part in 0..group_lines / 8 {
    digits.eight_hex(
      @digits.chunk(part, 128),
      edit addresses.chunk(part, 8),
      edit @digit_counts.chunk(part, 8),
    )
  }

  has_address = masks.bitmask_x64(k => addresses[k] != syntax.null)
  allocs = masks.bitmask_x64(k => @heads[k] == alloc_head)
  frees = masks.bitmask_x64(k => @heads[k] <<% 8 == free_head <<% 8)
  ends_there = masks.bitmask_x64(k => starts[k] + 7 + u16(@digit_counts[k]) == @ends[k])
  (allocs & has_address, frees & has_address & ends_there)
}

// Calls `test` for each line in a mask, and returns the mask of those that pass.
inline fn keep_lines(lines: u64, test: fn(masks.Lane64) -> Bool) -> u64 {
  var kept = lines, left = lines
  while left != 0 {
    line = masks.first_set_bit(left)
    left = masks.clear_first_set_bit(left)
    if not test(line) { kept ^= u64(1) << line }
  }

  kept
}

// Reads the size and the site of each of `allocs`, and returns those that are usual to their end.
pub simd fn Group.read_requests(
  edit self,
  window: [u8],
  starts: [At],
  allocs: u64,
  known: Labels,
  edit sizes: [i32],
  edit sites: [u32],
) -> u64 {
  require window.size == window_bytes, starts.size == group_lines + 1
  require sizes.size == group_lines, sites.size == group_lines

  sizes.fill(free_line)
  sites.fill(0)
  keyed = keep_lines(allocs, line => {
    at = Int(starts[line]) + 8 + @digit_counts[line]
    (size, count) = digits.decimal(window[at + 1..at + 9])
    (space_at, end) = (at + 1 + count, Int(@ends[line]))
    if count == 0 or window[at] != ' ' or window[space_at] != ' ' { return false }
    if not (0 < end - space_at <= key_bytes) { return false }
    sizes[line] = i32(size)
    @keys.chunk(line, key_bytes).copy_from(key_at(window, space_at, end))
    true
  })

  // Only labels that `syntax.parse` gave are known, so one that's found has no blanks around it.
  keep_lines(keyed, line => {
    sites[line] = known.find_short(@keys.chunk(line, key_bytes)) else return false
    true
  })
}
