// Matches each free with its allocation, and each operation's end with its beginning. Every fault
// in a trace is reported from here.
import ./batch { Batch, Entry, Request, other_line }
import ./events { Event, Mark, Run, no_operation }
import ./live { InUse, LiveBlocks }
import ./numbering { Labeling, Numbering }
import ./results { Error, Line, Operation, Problem, Settings, max_total_bytes }
import ./syntax { Address }

type Open { operation: u32, outer_owner: u32 }

pub type Matcher {
  settings: Settings,
  pub readonly lines: Line = 0,
  total_bytes: Int = 0,
  live: LiveBlocks = LiveBlocks.new(),
  open: List<Open> = [],  // The outermost comes first.
  owner: u32 = no_operation,
  sites: Numbering = Numbering.new(),
  names: Numbering = Numbering.new(),
  pub readonly operations: List<Operation> = [],
  skipped_frees: Int = 0,
  // What the numbers in the current batch stand for.
  batch_sites: ProofOnly<Labeling> = proof_only([]),
  batch_names: ProofOnly<Labeling> = proof_only([]),
}

pub fn Matcher.new(take settings: Settings) -> Matcher { Matcher { settings } }

// What the runs' numbers stand for. Operation 1 is the first in the list.
pub data Outline {
  site_labels: List<Text>,
  operation_names: List<Text>,
  operations: List<Operation>,
  skipped_frees: Int,
}

pub fn Matcher.finish(take self) -> Outline {
  Outline {
    site_labels: (take @sites).into_texts(),
    operation_names: (take @names).into_texts(),
    operations: take @operations,
    skipped_frees: @skipped_frees,
  }
}

spec fn Matcher.is_reading(self, batch: Batch) -> Bool {
  @sites.is_reading(batch.scanner, @batch_sites, batch.new_sites)
    and @names.is_reading(batch.scanner, @batch_names, batch.new_names)
}

inline fn Matcher.allocate(edit self, request: Request, batch: Batch, line: u32, edit run: Run) {
  if request.size > max_total_bytes - @total_bytes { fail Problem.too_many_bytes }
  @total_bytes += request.size
  site = @sites.number(batch.scanner, request.site, batch.new_sites, @batch_sites)
    else fail Problem.label_not_utf8
  block = @live.add(request.address, request.size, site, run.lines_before + line) catch InUse(e) {
    fail Problem.address_in_use(e.allocated_at)
  }

  run.add(Event { signed_size: request.size, site, block, line, owner: @owner })
}

inline fn Matcher.free(edit self, address: Address, line: u32, edit run: Run) {
  if address == syntax.null { return }
  freed = @live.remove(address) else {
    if not @settings.skips_unknown_frees { fail Problem.unknown_free }
    @skipped_frees += 1
    return
  }

  run.add(Event {
    signed_size: freed.signed_size,
    site: freed.site,
    block: freed.block,
    line,
    owner: @owner,
  })
}

fn Matcher.may_own_blocks(self, name: u32) -> Bool {
  if @settings.owner_name is some(owner) { owner == @names.texts[name] } else { true }
}

inline fn Matcher.begin(edit self, scanned: u32, batch: Batch, line: u32, edit run: Run) {
  name = @names.number(batch.scanner, scanned, batch.new_names, @batch_names)
    else fail Problem.label_not_utf8
  @operations.push(Operation { name, began_at: run.lines_before + line })
  operation = u32(@operations.size)
  @open.push(Open { operation, outer_owner: @owner })
  if @may_own_blocks(name) {
    @owner = operation
    run.marks.push(Mark { operation, name, is_end: false, line, events_before: run.count })
  }
}

inline fn Matcher.end(edit self, scanned: u32, batch: Batch, line: u32, edit run: Run) {
  Open { operation, outer_owner } = @open.pop() else fail Problem.nothing_to_end
  Operation { name, began_at, .. } = @operations[operation - 1]
  if @names.number(batch.scanner, scanned, batch.new_names, @batch_names) != name {
    fail Problem.not_innermost(@names.texts[name], began_at)
  }

  @operations[operation - 1].ended_at = run.lines_before + line
  if @owner == operation {
    @owner = outer_owner
    run.marks.push(Mark { operation, name, is_end: true, line, events_before: run.count })
  }
}

inline fn Matcher.add_entry(edit self, entry: Entry, batch: Batch, line: u32, edit run: Run) {
  match entry {
    :blank => {}
    :begin(name) => @begin(name, batch, line, edit run)
    :end(name) => @end(name, batch, line, edit run)
    :alloc(request) => @allocate(request, batch, line, edit run)
    :free(address) => @free(address, line, edit run)
    :realloc(from, request) => {
      @free(from, line, edit run)
      @allocate(request, batch, line, edit run)
    }
    :malformed(error) => fail Problem.malformed(error)
  }
}

// Adds the events of the trace's next batch to the run. One that has no lines is begun afresh.
pub simd fn Matcher.add(edit self, batch: Batch, edit run: Run) {
  if run.line_count == 0 {
    (run.lines_before, run.count) = (@lines, 0)
    run.marks.clear()
    @live.start_run()
  }

  @batch_sites = proof_only(@sites.known(batch.scanner) + batch.new_sites)
  @batch_names = proof_only(@names.known(batch.scanner) + batch.new_names)
  @sites.start_batch(batch.scanner, proof_only(batch.new_sites))
  @names.start_batch(batch.scanner, proof_only(batch.new_names))
  @live.reserve(batch.line_count)
  @live.find_homes(batch)
  run.events.grow_to(run.count + batch.line_count + batch.others.size, Event {})

  // Usual rows needn't add up their sizes one by one, unless that finds the line that has too many.
  total_after = @total_bytes + batch.total_bytes()
  is_within_total = total_after <= max_total_bytes
  first_line = u32(@lines - run.lines_before + 1)
  var row: Size = 0, others: Size = 0
  loop {
    invariant @is_reading(batch) and @live.has_homes_for(batch)

    if is_within_total and batch.addresses[row] != other_line {
      sites = @sites.by_scanner[batch.scanner]
      row = @live.match_usual(batch, row, sites, first_line + u32(row), @owner, edit run)
    }

    if row == batch.line_count { break }
    line = first_line + u32(row)
    @add_entry(batch.entry(row, edit others), batch, line, edit run) catch problem {
      fail Error { line: run.lines_before + line, problem }
    }

    row += 1
  }

  @sites.end_batch(batch.scanner, batch.new_sites, @batch_sites)
  @names.end_batch(batch.scanner, batch.new_names, @batch_names)
  (@lines, @total_bytes) = (@lines + batch.line_count, Int(total_after))
  run.line_count += batch.line_count
  (run.site_limit, run.block_limit) = (@sites.texts.size, @live.number_limit)
}
