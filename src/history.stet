// Keeps a trace's events in a few bytes each, and replays them all once the plan is known.
//
// Which sites stay on the heap, and which share an arena, may change at a trace's last line. So the
// totals can't be measured as the trace is read.
import parallel
import ./allocators { Arena, Meter }
import ./events { Event, Mark, Run }
import ./pooled { Pooled }
import ./results { Pattern, Split }

// The codes of one record all have the same number of bytes. A code has one more than its site's
// number in its low bits, and its signed size in the rest.
type CodeBytes = Int where 2 <= it <= 8
type SiteBits = Int where 0 <= it <= 32
data Format { code_bytes: CodeBytes, site_bits: SiteBits } where site_bits <= 8 * code_bytes - 2

inline fn Format.code(self, signed_size: Int, site_part: Int) -> u64 {
  (u64.wrap(signed_size) <<% @site_bits) | u64.wrap(site_part)
}

inline fn Format.site_part(self, code: u64) -> Int { Int(code & ((u64(1) << @site_bits) - 1)) }

// A code is read as eight bytes, so this has to drop those of the codes after it.
inline fn Format.signed_size(self, code: u64) -> Int {
  spare_bits = 64 - 8 * @code_bytes
  Int.wrap(code <<% spare_bits) >> (spare_bits + @site_bits)
}

// A signed size fits in a code if it's from minus this up to just below it.
inline fn Format.size_limit(self) -> u64 { u64(1) << min(8 * @code_bytes - 1 - @site_bits, 62) }

inline fn fits(signed_size: Int, limit: u64) -> Bool { limit +% u64.wrap(signed_size) < 2 * limit }

// An event that fits in a code reads back, whatever the codes after it are.
pub proof fn codes_read_back(format: Format, signed_size: Int, site_part: Int, loaded: u64) {
  spec spare_bits = 64 - 8 * format.code_bytes

  require Int.min_value() <= signed_size <= Int.max_value()
    and fits(signed_size, format.size_limit())
  require 0 <= site_part < 1 << format.site_bits
  require loaded <<% spare_bits == format.code(signed_size, site_part) <<% spare_bits

  claim format.signed_size(loaded) == signed_size and format.site_part(loaded) == site_part by bits
}

// These codes have 0 for their site, and say what they are in place of a size. A wide event is one
// that doesn't fit in a code, and is kept whole.
const begin_mark = 0
const end_mark = 1
const wide_mark = -1
const wide_bytes = 24

// This is `site_part == 0 and signed_size == wide_mark` with one branch. Wide events are rare but
// marks aren't, so a branch on the site alone would often be guessed wrong.
inline fn is_wide(site_part: Int, signed_size: Int) -> Bool {
  site_part | (signed_size ^ wide_mark) == 0
}

// One event in this many is looked at to choose a format, which only affects the room taken. It's a
// prime, so that the sample seldom keeps step with a loop in the traced program.
const sample_stride = 61

// Returns the format that takes the least room, going by some of the run's events.
fn format_for(run: Run) -> Format {
  site_bits = run.site_limit.bit_width()
  sample = List.filled_by(
    run.count.ceil_div(sample_stride),
    at => run.events[sample_stride * at].signed_size,
  )
  var best = Format { code_bytes: 8, site_bits }, least = 8 * sample.size
  for code_bytes in max(2, (site_bits + 2).ceil_div(8))..8 {
    if code_bytes * sample.size >= least { break }
    format = Format { code_bytes, site_bits }
    room = code_bytes * sample.size
      + wide_bytes * sample.count(size => not fits(size, format.size_limit()))
    if room < least { (best, least) = (format, room) }
  }

  best
}

// Some codes that lie together in a page.
data Record { format: Format, page: Int, start: Size, count: Size = 0, wide: List<Event> = [] }

// Returns a code's site part and its signed size, or for a wide one, those of the next wide event.
inline fn decode(code: u64, format: Format, wide: [Event], edit wides_read: Int) -> (Int, Int) {
  (site_part, signed_size) = (format.site_part(code), format.signed_size(code))
  if not is_wide(site_part, signed_size) { return (site_part, signed_size) }
  event = wide[wides_read]
  wides_read += 1
  (Int(event.site) + 1, event.signed_size)
}

// A section starts with no operation open, so it can be replayed without those before it.
type Section = List<Record>

// Each page is several times as large as the last, up to this size. It takes memory only as it
// fills.
const max_page_bytes = 64 << 20

pub type History {
  section_events: Int,
  pub readonly heap: Meter = Meter.new(),  // With every site left as it is.
  pages: List<List<u8>> = [[]],
  used_bytes: Size = 0,  // Of the last page.
  sections: List<Section> = [[]],
  events_in_section: Int = 0,
  depth: Int = 0,
}

// A section ends at its first chance after it has this many events.
pub fn History.new(section_events: Int) -> History { History { section_events } }

// What an event adds to the bytes that are live, and to the blocks. Allocations and frees come in
// no order that can be guessed, so these don't branch. The shift gives -1 for a free, and
// otherwise 0.
inline fn bytes_added(signed_size: Int) -> Int { signed_size - (signed_size >> 63) }

inline fn blocks_added(signed_size: Int) -> Int { (signed_size >> 63) | 1 }

fn History.start_record(edit self, format: Format, max_codes: Int) -> Record {
  needed = format.code_bytes * max_codes + 8
  last_size = @pages[@pages.size - 1].size
  if @used_bytes + needed > last_size {
    @pages.push(List.filled(max(needed, min(8 * last_size, max_page_bytes)), 0))
    @used_bytes = 0
  }

  Record { format, page: @pages.size - 1, start: @used_bytes }
}

inline fn History.write_events(edit self, events: [Event], edit record: Record) {
  (format, limit) = (record.format, record.format.size_limit())
  edit page = @pages[record.page][..]
  var heap = @heap, at: Int = @used_bytes
  for event in events {
    heap.change(bytes_added(event.signed_size))
    if fits(event.signed_size, limit) {
      page.store_le64(at, format.code(event.signed_size, Int(event.site) + 1))
    } else {
      page.store_le64(at, format.code(wide_mark, 0))
      record.wide.push(event)
    }

    at += format.code_bytes
  }

  (@heap, @used_bytes) = (heap, at)
  record.count += events.size
}

inline fn History.write_mark(edit self, mark: Mark, edit record: Record) {
  code = record.format.code(if mark.is_end { end_mark } else { begin_mark }, 0)
  @pages[record.page].store_le64(@used_bytes, code)
  @used_bytes += record.format.code_bytes
  record.count += 1
  @depth += if mark.is_end { -1 } else { 1 }
}

fn History.end_record(edit self, take record: Record) {
  @events_in_section += record.count
  @sections[@sections.size - 1].push(record)
}

pub simd fn History.add(edit self, run: Run) {
  var record = @start_record(format_for(run), run.count + run.marks.size), from: Size = 0
  for mark in run.marks {
    @write_events(run.events[from..mark.events_before], edit record)
    @write_mark(mark, edit record)
    from = mark.events_before
    if @depth == 0 and @events_in_section >= @section_events {
      rest = Record { format: record.format, page: record.page, start: @used_bytes }
      @end_record(replace(edit record, rest))
      @sections.push([])
      @events_in_section = 0
    }
  }

  @write_events(run.events[from..run.count], edit record)
  @end_record(record)
}

// Where a code goes in a replay. A stack or a pool has been replayed already, in its trial. At a
// split site, it depends on the size.
type Destination = nowhere | heap | arena | marks | by_size

// Returns the destination for each value of a code's low bits.
fn destinations_for(proposals: [Pattern?]) -> List<Destination> {
  claim result.size == proposals.size + 1 and result[0] == :marks
  claim every site, proposal in proposals {
    (result[site + 1] == :arena) == (proposal == :arena)
      and (result[site + 1] == :heap) == (proposal is none)
  }

  var destinations: List<Destination> = [:marks]
  for proposal in proposals {
    destinations.push(match proposal {
      none => :heap
      some(:arena) => :arena
      some(:stack | :pool) => :nowhere
    })
  }

  destinations
}

// What the shared arena does next. A step is a size to allocate, or if it's negative, a mark with
// the count of the arena's live blocks. Frees need no step, as they give no room back.
type Step = Int

inline fn mark_step(mark: Int, live_blocks: Int) -> Step { ~(mark + 2 * live_blocks) }

inline fn mark_and_live_blocks(step: Step) -> (Int, Int) { (~step & 1, ~step >> 1) }

// This is `if condition { number } else { 0 }`, with no branch to guess.
inline fn only_if(condition: Bool, number: Int) -> Int { number & -Int(condition) }

type Replay {
  heap: Meter = Meter.new(),
  arena: Arena = Arena.new(),
  pooled_calls: Int = 0,             // Those that were left to the splits' pools.
  arena_blocks: Int = 0,             // How many are live,
  blocks_at_begins: List<Int> = [],  // and how many were when each open operation began.
  // A record's events are narrowed down in these lists, which saves guessing where each one goes.
  codes: List<u64> = [],
  arena_steps: List<Step> = [],
}

// Keeps the codes that go somewhere, and returns how many there are.
inline fn Replay.pick_codes(
  edit self,
  record: Record,
  page: [u8],
  destinations: [Destination],
) -> Int {
  format = record.format
  @codes.grow_to(record.count, 0)
  edit picked = @codes[..record.count]
  var picked_count = 0
  for at in 0..record.count {
    code = page.load_le64(record.start + format.code_bytes * at)
    picked[picked_count] = code
    picked_count += Int(destinations[format.site_part(code)] != :nowhere)
  }

  picked_count
}

// Where an event at a split site goes. Those that go to a pool are counted.
inline fn destination_by_size(
  site: u32,
  signed_size: Int,
  pooled: Pooled,
  edit pooled_calls: Int,
) -> Destination {
  is_pooled = pooled.has(site, bytes_added(signed_size).abs())
  pooled_calls += Int(is_pooled)
  if is_pooled { :nowhere } else { :heap }
}

// Sends each picked code to its destination: the heap's are replayed now, and the arena's and the
// marks become steps. Returns the count of steps. It's one loop so that a code is only decoded
// once.
inline fn Replay.deal_codes(
  edit self,
  count: Int,
  record: Record,
  destinations: [Destination],
  pooled: Pooled,
) -> Int {
  format = record.format
  @arena_steps.grow_to(count, 0)
  edit steps = @arena_steps[..count]
  var heap = @heap, arena_blocks = @arena_blocks, step_count = 0, wides_read = 0
  for code in @codes[..count] {
    (site_part, signed_size) = decode(code, format, record.wide, edit wides_read)
    var destination = destinations[site_part]
    if destination == :by_size {
      destination = destination_by_size(u32(site_part - 1), signed_size, pooled, edit @pooled_calls)
    }

    heap.change(only_if(destination == :heap, bytes_added(signed_size)))
    arena_blocks += only_if(destination == :arena, blocks_added(signed_size))

    // Every code writes a step, which the next overwrites unless this is a mark or an allocation in
    // the arena.
    steps[step_count] = if destination == :marks {
      mark_step(signed_size, arena_blocks)
    } else {
      signed_size
    }

    step_count += Int((destination != :heap) & (destination != :nowhere) & (signed_size >= 0))
  }

  (@heap, @arena_blocks) = (heap, arena_blocks)
  step_count
}

// The history doesn't say which block a free is of. So the arena's blocks all have the same stamp,
// and a mark can only check their count.
const no_stamp: u32 = 0

inline fn Replay.add_mark(edit self, mark: Int, live_blocks: Int) {
  if mark == begin_mark {
    if @arena.is_outermost() and live_blocks != 0 { panic("a block in the arena has an operation") }
    @blocks_at_begins.push(live_blocks)
    @arena.enter(0)
  } else {
    allowed = @blocks_at_begins.pop() else panic("an operation that ends has begun")
    if live_blocks > allowed { panic("a live block was released") }
    @arena.release()
  }
}

inline fn Replay.take_step(edit self, step: Step) {
  if step >= 0 {
    _ = @arena.allocate(step, no_stamp)
  } else {
    (mark, live_blocks) = mark_and_live_blocks(step)
    @add_mark(mark, live_blocks)
  }
}

simd fn Replay.add(
  edit self,
  record: Record,
  page: [u8],
  destinations: [Destination],
  pooled: Pooled,
) {
  code_count = @pick_codes(record, page, destinations)
  step_count = @deal_codes(code_count, record, destinations, pooled)
  for at in 0..step_count { @take_step(@arena_steps[at]) }
}

pub data Peaks { heap: Int, arena: Int }

// Replays the sites that have no proposal on the heap, without the splits' blocks, and those that
// have an arena in one.
pub fn History.replay(self, proposals: [Pattern?], splits: [Split] = []) -> Peaks {
  var destinations = destinations_for(proposals)
  for split in splits { destinations[split.site + 1] = :by_size }
  pooled = Pooled.of(splits)
  parts = parallel.map(@sections, section => {
    var replay = Replay {}
    for record in section {
      replay.add(record, @pages[record.page], destinations, pooled)
    }

    if replay.arena_blocks != 0 { panic("every block in the arena is freed") }
    (replay.heap, replay.arena.reserved, replay.pooled_calls)
  })

  if parts.sum(part => part.2) != splits.sum(split => split.on_heap.heap_calls) {
    panic("the heap is spared just the calls of the splits' blocks")
  }

  var heap = Meter.new(), arena = 0
  for (heap_part, reserved, _) in parts {
    heap.follow_with(heap_part)
    arena = max(arena, reserved)
  }

  Peaks { heap: heap.peak_bytes, arena }
}
