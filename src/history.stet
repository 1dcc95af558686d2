// Keeps a trace's events in a few bytes each, and replays them all once the plan is known.
//
// Which sites stay on the heap, and which share an arena, may change at a trace's last line. So the
// totals can't be measured as the trace is read.
import parallel
import ./allocators { Arena, Meter }
import ./events { Event, Mark, Run }
import ./pooled { Pooled }
import ./results { Pattern, Split }

// The codes of one record all have the same number of bytes. A code has one more than its site's
// number in its low bits, and its signed size in the rest.
type CodeBytes = Int where 2 <= it <= 8
type SiteBits = Int where 0 <= it <= 32
data Format { code_bytes: CodeBytes, site_bits: SiteBits } where site_bits <= 8 * code_bytes - 2

inline fn Format.code(self, signed_size: Int, site_part: Int) -> u64 {
  (u64.wrap(signed_size) <<% @site_bits) | u64.wrap(site_part)
}

inline fn Format.site_part(self, code: u64) -> Int { Int(code & ((u64(1) << @site_bits) - 1)) }

// A code is read as eight bytes, so this has to drop those of the codes after it.
inline fn Format.signed_size(self, code: u64) -> Int {
  spare_bits = 64 - 8 * @code_bytes
  Int.wrap(code <<% spare_bits) >> (spare_bits + @site_bits)
}

// A signed size fits in a code if it's from minus this up to just below it.
inline fn Format.size_limit(self) -> u64 { u64(1) << min(8 * @code_bytes - 1 - @site_bits, 62) }

inline fn fits(signed_size: Int, limit: u64) -> Bool { limit +% u64.wrap(signed_size) < 2 * limit }

// An event that fits in a code reads back, whatever the codes after it are.
pub proof fn codes_read_back(format: Format, signed_size: Int, site_part: Int, loaded: u64) {
  spec spare_bits = 64 - 8 * format.code_bytes

  require Int.min_value() <= signed_size <= Int.max_value()
    and fits(signed_size, format.size_limit())
  require 0 <= site_part < 1 << format.site_bits
  require loaded <<% spare_bits == format.code(signed_size, site_part) <<% spare_bits

  claim format.signed_size(loaded) == signed_size and format.site_part(loaded) == site_part by bits
}

// These codes have 0 for their site, and say what they are in place of a size. A wide event is one
// that doesn't fit in a code, and is kept whole.
const begin_mark = 0
const end_mark = 1
const wide_mark = -1
const wide_bytes = 24

// Returns the format that takes the least room, going by some of the run's events.
fn format_for(run: Run) -> Format {
  site_bits = run.site_limit.bit_width()
  sample = List.filled_by(run.count.ceil_div(61), at => run.events[61 * at].signed_size)
  var best = Format { code_bytes: 8, site_bits }, least = 8 * sample.size
  for code_bytes in max(2, (site_bits + 2).ceil_div(8))..8 {
    if code_bytes * sample.size >= least { break }
    format = Format { code_bytes, site_bits }
    room = code_bytes * sample.size
      + wide_bytes * sample.count(size => not fits(size, format.size_limit()))
    if room < least { (best, least) = (format, room) }
  }

  best
}

// Some codes that lie together in a page.
data Record { format: Format, page: Int, start: Size, count: Size = 0, wide: List<Event> = [] }

// A section starts with no operation open, so it can be replayed without those before it.
type Section = List<Record>

// Each page is several times as large as the last, up to this size. It takes memory only as it
// fills.
const max_page_bytes = 64 << 20

pub type History {
  section_events: Int,
  pub readonly heap: Meter = Meter.new(),  // With every site left as it is.
  pages: List<List<u8>> = [[]],
  used_bytes: Size = 0,  // Of the last page.
  sections: List<Section> = [[]],
  events_in_section: Int = 0,
  depth: Int = 0,
}

// A section ends at its first chance after it has this many events.
pub fn History.new(section_events: Int) -> History { History { section_events } }

// What an event adds to the bytes that are live.
inline fn bytes_added(signed_size: Int) -> Int { signed_size - (signed_size >> 63) }

fn History.start_record(edit self, format: Format, max_codes: Int) -> Record {
  needed = format.code_bytes * max_codes + 8
  last_size = @pages[@pages.size - 1].size
  if @used_bytes + needed > last_size {
    @pages.push(List.filled(max(needed, min(8 * last_size, max_page_bytes)), 0))
    @used_bytes = 0
  }

  Record { format, page: @pages.size - 1, start: @used_bytes }
}

inline fn History.write_events(edit self, events: [Event], edit record: Record) {
  (format, limit) = (record.format, record.format.size_limit())
  edit page = @pages[record.page][..]
  var heap = @heap, at: Int = @used_bytes
  for event in events {
    heap.change(bytes_added(event.signed_size))
    if fits(event.signed_size, limit) {
      page.store_le64(at, format.code(event.signed_size, Int(event.site) + 1))
    } else {
      page.store_le64(at, format.code(wide_mark, 0))
      record.wide.push(event)
    }

    at += format.code_bytes
  }

  (@heap, @used_bytes) = (heap, at)
  record.count += events.size
}

inline fn History.write_mark(edit self, mark: Mark, edit record: Record) {
  code = record.format.code(if mark.is_end { end_mark } else { begin_mark }, 0)
  @pages[record.page].store_le64(@used_bytes, code)
  @used_bytes += record.format.code_bytes
  record.count += 1
  @depth += if mark.is_end { -1 } else { 1 }
}

fn History.end_record(edit self, take record: Record) {
  @events_in_section += record.count
  @sections[@sections.size - 1].push(record)
}

pub simd fn History.add(edit self, run: Run) {
  var record = @start_record(format_for(run), run.count + run.marks.size), from: Size = 0
  for mark in run.marks {
    @write_events(run.events[from..mark.events_before], edit record)
    @write_mark(mark, edit record)
    from = mark.events_before
    if @depth == 0 and @events_in_section >= @section_events {
      rest = Record { format: record.format, page: record.page, start: @used_bytes }
      @end_record(replace(edit record, rest))
      @sections.push([])
      @events_in_section = 0
    }
  }

  @write_events(run.events[from..run.count], edit record)
  @end_record(record)
}

// Where a code goes in a replay. A stack or a pool has been replayed already, in its trial. At a
// split site, it depends on the size.
type Destination = nowhere | heap | arena | marks | by_size

// Returns the destination for each value of a code's low bits.
fn destinations_for(proposals: [Pattern?]) -> List<Destination> {
  claim result.size == proposals.size + 1 and result[0] == :marks
  claim every site, proposal in proposals {
    (result[site + 1] == :arena) == (proposal == :arena)
      and (result[site + 1] == :heap) == (proposal is none)
  }

  var destinations: List<Destination> = [:marks]
  for proposal in proposals {
    destinations.push(match proposal {
      none => :heap
      some(:arena) => :arena
      some(:stack | :pool) => :nowhere
    })
  }

  destinations
}

type Replay {
  heap: Meter = Meter.new(),
  arena: Arena = Arena.new(),
  pooled_calls: Int = 0,             // Those that were left to the splits' pools.
  arena_blocks: Int = 0,             // How many are live,
  blocks_at_begins: List<Int> = [],  // and how many were when each open operation began.
  // A record's events are narrowed down in these lists, which saves guessing where each one goes.
  codes: List<u64> = [],
  // A step is a size to allocate, or else has its bits flipped, and is a mark plus twice the count
  // of the arena's live blocks.
  arena_steps: List<Int> = [],
}

// Keeps the codes that go somewhere, and returns how many there are.
inline fn Replay.pick_codes(
  edit self,
  record: Record,
  page: [u8],
  destinations: [Destination],
) -> Int {
  format = record.format
  @codes.grow_to(record.count, 0)
  edit picked = @codes[..record.count]
  var picked_count = 0
  for at in 0..record.count {
    code = page.load_le64(record.start + format.code_bytes * at)
    picked[picked_count] = code
    picked_count += Int(destinations[format.site_part(code)] != :nowhere)
  }

  picked_count
}

// Replays the heap's codes, and returns how many steps the others have for the arena.
inline fn Replay.add_to_heap(
  edit self,
  count: Int,
  record: Record,
  destinations: [Destination],
  pooled: Pooled,
) -> Int {
  format = record.format
  @arena_steps.grow_to(count, 0)
  edit steps = @arena_steps[..count]
  var heap = @heap, arena_blocks = @arena_blocks, step_count = 0, wides = 0
  for code in @codes[..count] {
    var site_part = format.site_part(code), signed_size = format.signed_size(code)
    if site_part | (signed_size ^ wide_mark) == 0 {
      event = record.wide[wides]
      (site_part, signed_size, wides) = (Int(event.site) + 1, event.signed_size, wides + 1)
    }

    var destination = destinations[site_part]
    if destination == :by_size {
      is_pooled = pooled.has(u32(site_part - 1), bytes_added(signed_size).abs())
      destination = if is_pooled { :nowhere } else { :heap }
      @pooled_calls += Int(is_pooled)
    }

    heap.change(bytes_added(signed_size) & -Int(destination == :heap))
    arena_blocks += ((signed_size >> 63) | 1) & -Int(destination == :arena)
    steps[step_count] = if destination == :marks {
      ~(signed_size + 2 * arena_blocks)
    } else {
      signed_size
    }

    step_count += Int((destination != :heap) & (destination != :nowhere) & (signed_size >= 0))
  }

  (@heap, @arena_blocks) = (heap, arena_blocks)
  step_count
}

// The history doesn't say which block a free is of, so this can only check their count.
inline fn Replay.add_mark(edit self, mark: Int, live_blocks: Int) {
  if mark == begin_mark {
    if @arena.is_outermost() and live_blocks != 0 { panic("a block in the arena has an operation") }
    @blocks_at_begins.push(live_blocks)
    @arena.enter(0)
  } else {
    allowed = @blocks_at_begins.pop() else panic("an operation that ends has begun")
    if live_blocks > allowed { panic("a live block was released") }
    @arena.release()
  }
}

simd fn Replay.add(
  edit self,
  record: Record,
  page: [u8],
  destinations: [Destination],
  pooled: Pooled,
) {
  count = @add_to_heap(@pick_codes(record, page, destinations), record, destinations, pooled)
  for at in 0..count {
    step = @arena_steps[at]
    if step >= 0 { _ = @arena.allocate(step, 0) } else { @add_mark(~step & 1, ~step >> 1) }
  }
}

pub data Peaks { heap: Int, arena: Int }

// Replays the sites that have no proposal on the heap, without the splits' blocks, and those that
// have an arena in one.
pub fn History.replay(self, proposals: [Pattern?], splits: [Split] = []) -> Peaks {
  var destinations = destinations_for(proposals)
  for split in splits { destinations[split.site + 1] = :by_size }
  pooled = Pooled.of(splits)
  parts = parallel.map(@sections, section => {
    var replay = Replay {}
    for record in section {
      replay.add(record, @pages[record.page], destinations, pooled)
    }

    if replay.arena_blocks != 0 { panic("every block in the arena is freed") }
    (replay.heap, replay.arena.reserved, replay.pooled_calls)
  })

  if parts.sum(part => part.2) != splits.sum(split => split.on_heap.heap_calls) {
    panic("the heap is spared just the calls of the splits' blocks")
  }

  var heap = Meter.new(), arena = 0
  for (heap_part, reserved, _) in parts {
    heap.follow_with(heap_part)
    arena = max(arena, reserved)
  }

  Peaks { heap: heap.peak_bytes, arena }
}
