// Keeps a trace's events in three bytes each, and replays them all once the plan is known.
//
// Which sites stay on the heap, and which share an arena, may change at a trace's last line. So the
// totals can't be measured as the trace is read.
import parallel
import ./allocators { Arena, Meter }
import ./events { Event, Run }
import ./results { Pattern }

// A code has an index in its low bits, and a size in the rest. The index is one of these two, or is
// twice one more than a site's number, plus 1 for a free.
const code_bytes = 3
const code_bits = 8 * code_bytes
const begin_index = 0
const end_index = 1

inline fn index_of(event: Event) -> Int { 2 * (Int(event.site) + 1) + Int(event.signed_size < 0) }

inline fn size_of(event: Event) -> Int { event.signed_size ^ (event.signed_size >> 63) }

// An event that doesn't fit in a code. Its code has every bit set, and no other code is as large.
data Wide { index: Int, size: Size }
const wide_code = (1 << code_bits) - 1

type IndexBits = Int where 0 <= it <= code_bits

// Some codes, and then a spare byte so that each can be read as four.
data Record { index_bits: IndexBits, codes: List<u8>, wide: List<Wide> }

// A section starts with no operation open, so it can be replayed without those before it.
type Section = List<Record>

pub type History {
  section_events: Int,
  sections: List<Section> = [[]],
  events_in_section: Int = 0,
  depth: Int = 0,
  scratch: List<u8> = [],
}

// A section ends at its first chance after it has this many events.
pub fn History.new(section_events: Int) -> History { History { section_events } }

inline fn write(events: [Event], index_bits: IndexBits, edit codes: [u8], edit wide: List<Wide>) {
  require codes.size > code_bytes * events.size

  // With too many sites for the index, this leaves room for no size at all.
  size_limit = wide_code >> index_bits
  for at, event in events {
    (index, size) = (index_of(event), size_of(event))
    if size >= size_limit { wide.push(Wide { index, size }) }
    code = if size < size_limit { (size << index_bits) | index } else { wide_code }
    codes.store_le32(code_bytes * at, u32.wrap(code))
  }
}

fn History.add_record(edit self, index_bits: IndexBits, count: Int, take wide: List<Wide>) {
  codes = copy @scratch[..=code_bytes * count]
  @sections[@sections.size - 1].push(Record { index_bits, codes, wide })
  @events_in_section += count
}

pub simd fn History.add(edit self, run: Run) {
  index_bits = min((2 * run.site_limit + 1).bit_width(), code_bits)
  @scratch.grow_to(code_bytes * (run.count + run.marks.size) + 1, 0)
  var from = 0, count = 0, wide = List<Wide>()
  for mark in run.marks {
    write(
      run.events[from..mark.events_before],
      index_bits,
      edit @scratch[code_bytes * count..],
      edit wide,
    )
    count += mark.events_before - from
    @scratch.store_le32(code_bytes * count, if mark.is_end { end_index } else { begin_index })
    (from, count) = (mark.events_before, count + 1)
    @depth += if mark.is_end { -1 } else { 1 }
    if @depth == 0 and @events_in_section >= @section_events {
      @add_record(index_bits, count, wide.take())
      @sections.push([])
      (count, @events_in_section) = (0, 0)
    }
  }

  write(run.events[from..run.count], index_bits, edit @scratch[code_bytes * count..], edit wide)
  @add_record(index_bits, count + run.count - from, wide)
}

// What an event does in a replay. Its size is added to the traced program's heap with the first
// sign, and to the heap that the plan leaves with the second.
data Role { traced_sign: i8, planned_sign: i8, is_for_arena: Bool }

// Returns the role of each index.
fn roles_for(proposals: [Pattern?]) -> List<Role> {
  var roles = List.filled(2, Role { traced_sign: 0, planned_sign: 0, is_for_arena: true })
  for proposal in proposals {
    stays: i8 = if proposal is none { 1 } else { 0 }
    roles.push(Role { traced_sign: 1, planned_sign: stays, is_for_arena: proposal == :arena })
    roles.push(Role { traced_sign: -1, planned_sign: -stays, is_for_arena: false })
  }

  roles
}

pub data Peaks { traced_heap: Int, planned_heap: Int, arena: Int }

type Replay {
  traced: Meter = Meter.new(),
  planned: Meter = Meter.new(),
  arena: Arena = Arena.new(),
}

// In the arena's list of sizes, this stands for an operation's beginning, and -1 for its end.
const begin_size = -2

simd fn Replay.add(edit self, record: Record, roles: [Role], edit for_arena: List<Int>) {
  count = record.codes.size / code_bytes
  for_arena.grow_to(count, 0)
  edit picked = for_arena[..]
  var traced = @traced, planned = @planned, picked_count = 0, wides = 0
  for at in 0..count {
    code = Int(record.codes.load_le32(code_bytes * at)) & wide_code
    var index = code & ((1 << record.index_bits) - 1), size = code >> record.index_bits
    if code == wide_code {
      (index, size, wides) = (record.wide[wides].index, record.wide[wides].size, wides + 1)
    }

    role = roles[index]
    traced.change(size * role.traced_sign)
    planned.change(size * role.planned_sign)
    picked[picked_count] = if index <= end_index { index - 2 } else { size }
    picked_count += Int(role.is_for_arena)
  }

  (@traced, @planned) = (traced, planned)

  // A block was checked when it was freed from its own site's arena, so it needs no stamp here.
  for size in picked[..picked_count] {
    if size >= 0 {
      _ = @arena.allocate(size, 0)
    } else if size == begin_size {
      @arena.enter(0)
    } else {
      @arena.release()
    }
  }
}

// Replays the trace on the heap, and with each site's proposal.
pub fn History.replay(self, proposals: [Pattern?]) -> Peaks {
  roles = roles_for(proposals)
  parts = parallel.map(@sections, section => {
    var replay = Replay {}, for_arena = List<Int>()
    for record in section { replay.add(record, roles, edit for_arena) }
    (replay.traced, replay.planned, replay.arena.reserved)
  })

  var traced = Meter.new(), planned = Meter.new(), arena = 0
  for (traced_part, planned_part, reserved) in parts {
    traced.follow_with(traced_part)
    planned.follow_with(planned_part)
    arena = max(arena, reserved)
  }

  Peaks { traced_heap: traced.peak_bytes, planned_heap: planned.peak_bytes, arena }
}
