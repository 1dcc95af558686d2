// What a study is asked, and what it finds. The report needs nothing else, so the trace itself can
// be forgotten as it's read.
import ./syntax

// Events are named by their line in the trace, which also serves as the clock.
pub type Line = Int where it >= 0

// The line of a free or an end that the trace doesn't have. It's later than every real line.
pub const unseen: Line = Int.max_value()

// With at most this many bytes allocated in all, no address or total in a replay can overflow.
pub const max_total_bytes = 1 << 62

pub type MaxExamples = Int where it >= 1, "must be at least 1"
pub type MaxSplits = Int where it >= 1, "must be at least 1"

pub data Settings {
  owner_name: Text? = none,  // If it's given, only operations of this name own blocks.
  skips_unknown_frees: Bool = false,
  max_examples: MaxExamples = 3,
  max_splits: MaxSplits? = none,
  ignored_prefixes: List<List<u8>> = [],  // Of sites' labels.
}

pub type Pattern = stack | pool | arena

// What an allocator asks of the heap. A realloc counts as a free and an allocation.
pub data Cost { heap_calls: Int = 0, peak_bytes: Int = 0 }

// An allocator gets its buffer from the heap, and gives it back.
pub const calls_per_buffer = 2

// `name` is an index into the results' `operation_names`.
pub data Operation { name: u32, began_at: Line, ended_at: Line = unseen }

pub type Offense =
  | freed_early(freed_at: Line, newer_at: Line)  // The block from `newer_at` was still live.
  | odd_size(size: Size, usual: Size)
  | no_operation
  | outlives(Operation, freed_at: Line)
  | unfinished(Operation)  // The trace stops before either the block or its operation ends.

// A block that spoils a pattern.
pub data Example { allocated_at: Line, offense: Offense }

// The line of the event that breaks the pattern.
pub fn Example.line(self) -> Line {
  match @offense {
    :freed_early(freed_at, _) => freed_at
    :outlives(operation, _) => operation.ended_at
    :odd_size(_, _) | :no_operation | :unfinished(_) => @allocated_at
  }
}

// What became of one pattern at one site. The examples are the oldest of the spoilers.
pub type Trial = fits(Cost) | rejected(spoiler_count: Int, examples: List<Example>)

// The trial of an allocator that needed a buffer of this size.
pub fn fits_in(bytes: Int) -> Trial {
  :fits(Cost { heap_calls: calls_per_buffer, peak_bytes: bytes })
}

pub data Finding {
  label: Text,
  blocks: Int,
  never_freed: Int,
  first_size: Size,
  on_heap: Cost,
  trials: [Trial; 3],      // One for each pattern, in order.
  released_by: List<u32>,  // If an arena fits, the names of the blocks' operations, as they came.
  proposal: Pattern?,
  is_ignored: Bool = false,  // If so, it's judged all the same, but its blocks stay on the heap.
}

// An allocator to set up, and the sites that it serves. Only an arena may serve several.
pub data Proposal { pattern: Pattern, sites: List<Int>, bytes: Int }

// A pool for all the blocks of one size at a site that has no proposal. `on_heap` is what they cost
// without it, and `bytes` is its buffer's size.
pub data Split { site: u32, size: Size, blocks: Int, first_at: Line, on_heap: Cost, bytes: Int }

// Where a block comes from.
pub type Origin =
  | before_trace  // `--mid-run` skips its free. It's in none of the plan's allocators.
  | site(Int)     // An index into the findings. The block isn't in a split's pool.
  | split(Int)    // An index into the splits.

// An origin in half the room, which is quicker when a trace has millions of routes. The sites have
// the first numbers, the splits follow in order, and the last number is for `before_trace`.
pub data Source { number: u32 }

pub const before_trace = Source { number: u32.max_value() }

pub inline fn Source.of_site(site: u32) -> Source { Source { number: site } }

pub fn Source.of_split(index: Size, site_count: Size) -> Source {
  Source { number: u32(site_count + index) }
}

pub fn Source.origin(self, site_count: Size) -> Origin {
  if self == before_trace { return :before_trace }
  if @number < site_count { :site(@number) } else { :split(@number - site_count) }
}

// The source of a realloc's old block, and that of its new one.
pub data Route { from: Source, to: Source }

// The reallocs along a route whose sources have different allocators under the plan.
pub data Crossing { route: Route, count: Int, first_at: Line }

// The operations that may own blocks, and began while one of their name was open. They're read as
// nested in it, though they may have run beside it.
pub data Reentries { count: Int, first_at: Line }

pub data Results {
  findings: List<Finding>,  // One for each site, in the order of their first blocks.
  operations: Int,
  operation_names: List<Text>,
  skipped_frees: Int,
  reentries: Reentries?,
  cut_line: Line?,  // The last line, if it has no line feed and isn't blank or a comment.
  before: Cost,
  plan: List<Proposal>,
  splits: List<Split>,        // The rest of the plan, best first.
  after: Cost,                // Every buffer is taken to be held for the whole run.
  crossings: List<Crossing>,  // In the order of their first lines.
}

// Why a trace is refused.
pub type Problem =
  | malformed(syntax.Error)
  | too_many_bytes
  | address_in_use(allocated_at: Line)
  | unknown_free
  | nothing_to_end
  | not_innermost(name: Text, began_at: Line)

pub data Error { line: Line, problem: Problem, may_be_cut_off: Bool = false }

pub const cut_off_warning = "has no line feed, so it may be cut off: if it is, delete it"

pub fn Error.message(self) -> Text {
  reason = match @problem {
    :malformed(error) => "{error.message}"
    :too_many_bytes => "the sizes add up to more than 2^62 bytes"
    :address_in_use(line) => "the block from line {line} is still live at this address"
    :unknown_free => "no block is live at this address (if tracing began late, pass --mid-run)"
    :nothing_to_end => "no operation is open"
    :not_innermost(name, line) => "operations have to nest, and '{name}' from line {line} is open"
  }

  hint = if @may_be_cut_off { "; this line {cut_off_warning}" } else { "" }
  "line {@line}: {reason}{hint}"
}
