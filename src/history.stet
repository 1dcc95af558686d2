// Keeps a trace's events in three bytes each, and replays them all once the plan is known.
//
// Which sites stay on the heap, and which share an arena, may change at a trace's last line. So the
// totals can't be measured as the trace is read.
import parallel
import ./allocators { Arena, Meter }
import ./events { Event, Run }
import ./results { Pattern }

// A code has one more than its site's number in its low bits, and its signed size in the rest.
const code_bytes = 3
const code_bits = 8 * code_bytes

type SiteBits = Int where 0 <= it <= code_bits - 2

// These codes have 0 for their site, and say what they are in place of a size. A wide event is one
// that doesn't fit in a code.
const begin_mark = 0
const end_mark = 1
const wide_mark = -1

// The codes are followed by a spare byte, so that each can be read as four.
data Record { site_bits: SiteBits, codes: List<u8>, wide: List<Event> }

// A section starts with no operation open, so it can be replayed without those before it.
type Section = List<Record>

pub type History {
  section_events: Int,
  pub readonly heap: Meter = Meter.new(),  // With every site left as it is.
  sections: List<Section> = [[]],
  events_in_section: Int = 0,
  depth: Int = 0,
  scratch: List<u8> = [],
}

// A section ends at its first chance after it has this many events.
pub fn History.new(section_events: Int) -> History { History { section_events } }

// What an event adds to the bytes that are live.
inline fn bytes_added(signed_size: Int) -> Int { signed_size - (signed_size >> 63) }

inline fn code_of(signed_size: Int, site_part: Int, site_bits: SiteBits) -> u32 {
  (u32.wrap(signed_size) <<% site_bits) | u32.wrap(site_part)
}

// Only sizes below `size_limit` fit in a code.
inline fn History.write(
  edit self,
  events: [Event],
  count: Size,
  site_bits: SiteBits,
  size_limit: u32,
  edit wide: List<Event>,
) {
  edit codes = @scratch[code_bytes * count..][..=code_bytes * events.size]
  var heap = @heap
  for at, event in events {
    heap.change(bytes_added(event.signed_size))
    if u64.wrap(event.signed_size + size_limit) < 2 * u64(size_limit) {
      codes.store_le32(code_bytes * at, code_of(event.signed_size, Int(event.site) + 1, site_bits))
    } else {
      codes.store_le32(code_bytes * at, code_of(wide_mark, 0, site_bits))
      wide.push(event)
    }
  }

  @heap = heap
}

fn History.add_record(edit self, site_bits: SiteBits, count: Int, take wide: List<Event>) {
  codes = copy @scratch[..=code_bytes * count]
  @sections[@sections.size - 1].push(Record { site_bits, codes, wide })
  @events_in_section += count
}

pub simd fn History.add(edit self, run: Run) {
  // With millions of sites, every event is wide.
  (site_bits, size_limit) = match SiteBits.of(run.site_limit.bit_width()) {
    some(bits) => (bits, u32(1) << (code_bits - 1 - bits))
    none => (0, 0)
  }

  @scratch.grow_to(code_bytes * (run.count + run.marks.size) + 1, 0)
  var from = 0, count = 0, wide = List<Event>()
  for mark in run.marks {
    @write(run.events[from..mark.events_before], count, site_bits, size_limit, edit wide)
    count += mark.events_before - from
    code = code_of(if mark.is_end { end_mark } else { begin_mark }, 0, site_bits)
    @scratch.store_le32(code_bytes * count, code)
    (from, count) = (mark.events_before, count + 1)
    @depth += if mark.is_end { -1 } else { 1 }
    if @depth == 0 and @events_in_section >= @section_events {
      @add_record(site_bits, count, wide.take())
      @sections.push([])
      (count, @events_in_section) = (0, 0)
    }
  }

  @write(run.events[from..run.count], count, site_bits, size_limit, edit wide)
  @add_record(site_bits, count + run.count - from, wide)
}

// Where a code goes in a replay. A stack or a pool has been replayed already, in its trial.
type Destination = nowhere | heap | arena | marks

// Returns the destination for each value of a code's low bits.
fn destinations_for(proposals: [Pattern?]) -> List<Destination> {
  var destinations: List<Destination> = [:marks]
  for proposal in proposals {
    destinations.push(match proposal {
      none => :heap
      some(:arena) => :arena
      some(:stack | :pool) => :nowhere
    })
  }

  destinations
}

type Replay {
  heap: Meter = Meter.new(),
  arena: Arena = Arena.new(),
  // A record's events are narrowed down in these lists, which saves guessing where each one goes.
  codes: List<u32> = [],
  arena_steps: List<Int> = [],  // A step is a size to allocate, or a mark with its bits flipped.
}

// Keeps the codes that go somewhere, and returns how many there are.
inline fn Replay.pick_codes(edit self, record: Record, destinations: [Destination]) -> Int {
  (all, count) = (record.codes[..], record.codes.size / code_bytes)
  site_mask = (u32(1) << record.site_bits) - 1
  @codes.grow_to(count, 0)
  edit picked = @codes[..count]
  var picked_count = 0
  for at in 0..count {
    code = all.load_le32(code_bytes * at)
    picked[picked_count] = code
    picked_count += Int(destinations[code & site_mask] != :nowhere)
  }

  picked_count
}

// Replays the heap's codes, and returns how many steps the others have for the arena.
inline fn Replay.add_to_heap(
  edit self,
  count: Int,
  record: Record,
  destinations: [Destination],
) -> Int {
  site_mask = (u32(1) << record.site_bits) - 1
  wide_code = code_of(wide_mark, 0, record.site_bits) <<% 8
  @arena_steps.grow_to(count, 0)
  edit steps = @arena_steps[..count]
  var heap = @heap, step_count = 0, wides = 0
  for code in @codes[..count] {
    var site_part = code & site_mask
    var signed_size = Int(i32.wrap(code <<% 8)) >> (8 + record.site_bits)
    if code <<% 8 == wide_code {
      event = record.wide[wides]
      (site_part, signed_size, wides) = (event.site + 1, event.signed_size, wides + 1)
    }

    destination = destinations[site_part]
    heap.change(bytes_added(signed_size) & -Int(destination == :heap))
    steps[step_count] = signed_size ^ -Int(destination == :marks)
    step_count += Int((destination != :heap) & (destination != :nowhere) & (signed_size >= 0))
  }

  @heap = heap
  step_count
}

simd fn Replay.add(edit self, record: Record, destinations: [Destination]) {
  count = @add_to_heap(@pick_codes(record, destinations), record, destinations)
  for step in @arena_steps[..count] {
    if step >= 0 {
      // The block was checked as it was freed from its own site's arena, so it needs no stamp here.
      _ = @arena.allocate(step, 0)
    } else if step == ~begin_mark {
      @arena.enter(0)
    } else {
      @arena.release()
    }
  }
}

pub data Peaks { heap: Int, arena: Int }

// Replays the sites that have no proposal on the heap, and those that have an arena in one.
pub fn History.replay(self, proposals: [Pattern?]) -> Peaks {
  destinations = destinations_for(proposals)
  parts = parallel.map(@sections, section => {
    var replay = Replay {}
    for record in section { replay.add(record, destinations) }
    (replay.heap, replay.arena.reserved)
  })

  var heap = Meter.new(), arena = 0
  for (heap_part, reserved) in parts {
    heap.follow_with(heap_part)
    arena = max(arena, reserved)
  }

  Peaks { heap: heap.peak_bytes, arena }
}
