// Matches each free with its allocation, and each operation's end with its beginning. Every fault
// in a trace is reported from here.
part matcher_proofs

import ./batch { Batch, Entry, Request, bytes_add_up, other_line }
import ./events { Event, Mark, Run, no_operation }
import ./ledger { Ledger, Passage, Statement, lines_follow_on, owner_among }
import ./live { InUse, LiveBlocks, after_events, is_of_row }
import ./moves { ReallocLog, have_known_sites }
import ./numbering { Labeling, Numbering }
import ./past { operation_index }
import ./results {
  Error, Line, Operation, Problem, Route, Settings, Source, before_trace, max_total_bytes,
}
import ./rules { Realloc }
import ./slots { Slot }
import ./story { Story, alloc_keeps_it_true, free_keeps_it_true }
import ./syntax { Address }

type Open { operation: u32, outer_owner: u32 }

pub type Matcher {
  settings: Settings,
  lines: Line = 0,
  event_count: Int = 0,
  total_bytes: Int = 0,
  live: LiveBlocks,
  open: List<Open> = [],  // The outermost comes first.
  owner: u32 = no_operation,
  pub readonly sites: Numbering = Numbering.new(),
  pub readonly names: Numbering = Numbering.new(),
  pub readonly operations: List<Operation> = [],
  skipped_frees: Int = 0,
  cut_line: Line? = none,
  reallocs: ReallocLog,
  is_midway: Bool = false,  // It's in a batch, or it stopped at a fault in one.
  // What the lines so far mean, what it has told the later stages of them, and how much of that
  // came before the current run.
  pub readonly ledger: ProofOnly<Ledger>,
  pub readonly story: ProofOnly<Story> = proof_only(Story {}),
  pub readonly earlier: ProofOnly<Story> = proof_only(Story {}),
  // What the numbers in the current batch stand for.
  batch_sites: ProofOnly<Labeling> = proof_only([]),
  batch_names: ProofOnly<Labeling> = proof_only([]),
}
  claim @is_midway
    or (@keeps_ledger() and @lines == @ledger.lines and @total_bytes == @ledger.total_bytes)

// Its state and its story are true to the ledger, which has no fault.
spec fn Matcher.keeps_ledger(self) -> Bool {
  @ledger.is_sound
    and @ledger.total_bytes <= max_total_bytes
    and @story.is_true_to(@ledger, @live.held)
    and @settings == @ledger.settings
    and @skipped_frees == @ledger.skipped_frees
    and @cut_line == @ledger.cut_line
    and @reallocs.has_just(@ledger.reallocs)
    and @reallocs.suits(@settings)
    and have_known_sites(@ledger.reallocs, @ledger.site_labels.size)
    and (every realloc in @ledger.reallocs { realloc.line <= @ledger.lines })
    and @sites.labels == @ledger.site_labels
    and @names.labels == @ledger.names
    and @operations == @ledger.operations
    and (every operation in @operations { operation.name < @ledger.names.size })
    and are_open(@open, @owner, @ledger.open, @ledger.may_own)
}

spec fn are_open(open: [Open], owner: u32, indexes: [Int], may_own: [Bool]) -> Bool {
  opaque
  open.size == indexes.size
    and operation_index(owner) == owner_among(indexes, may_own)
    and every depth, index in indexes {
      0 <= index < may_own.size
        and open[depth].operation == index + 1
        and operation_index(open[depth].outer_owner) == owner_among(indexes[..depth], may_own)
        and every outer in 0..depth { indexes[outer] < index }
    }
}

// The run has all that it has told since the run began.
pub spec fn Matcher.is_adding_to(self, run: Run) -> Bool {
  run.count <= run.events.size and @story == @earlier.with_run(run)
}

pub fn Matcher.new(take settings: Settings) -> Matcher {
  claim identical(result.ledger, Ledger { settings }) and result.story == Story {}

  Matcher {
    ledger: proof_only(Ledger { settings }),
    reallocs: ReallocLog.new(settings),
    settings,
    live: LiveBlocks.new(),
  }
}

// What the matcher knows once the trace has ended, including what the runs' numbers stand for.
// Operation 1 is the first in the list.
pub data Outline {
  settings: Settings,
  lines: Line,
  event_count: Int,
  site_labels: List<Text>,
  operation_names: List<Text>,
  operations: List<Operation>,
  skipped_frees: Int,
  cut_line: Line?,
  reallocs: ReallocLog,
}

pub fn Matcher.finish(take self) -> Outline {
  require not @is_midway
  spec ledger = old @ledger
  claim result.settings == ledger.settings
  claim result.operations == old @operations and result.operations == ledger.operations
  claim result.site_labels.size == ledger.site_labels.size
    and every site, label in result.site_labels { label.bytes == ledger.site_labels[site] }
  claim result.operation_names.size == ledger.names.size
    and every number, name in result.operation_names { name.bytes == ledger.names[number] }
  claim result.skipped_frees == ledger.skipped_frees and result.cut_line == ledger.cut_line
  claim result.reallocs.has_just(ledger.reallocs) and result.reallocs.suits(ledger.settings)

  Outline {
    settings: take @settings,
    lines: @lines,
    event_count: @event_count,
    site_labels: (take @sites).into_texts(),
    operation_names: (take @names).into_texts(),
    operations: take @operations,
    skipped_frees: @skipped_frees,
    cut_line: @cut_line,
    reallocs: take @reallocs,
  }
}

spec fn Matcher.is_reading(self, batch: Batch) -> Bool {
  @is_midway
    and @keeps_ledger()
    and @sites.is_reading(batch.scanner, @batch_sites, batch.new_sites)
    and @names.is_reading(batch.scanner, @batch_names, batch.new_names)
    and @live.has_homes_for(batch)
}

// It has gone on with the same batch and the same run.
spec fn Matcher.goes_on_from(
  self,
  before: Matcher,
  batch: Batch,
  run: Run,
  run_before: Run,
) -> Bool {
  @is_reading(batch)
    and (@lines, @batch_sites, @batch_names)
      == (before.lines, before.batch_sites, before.batch_names)
    and (run.lines_before, run.line_count) == (run_before.lines_before, run_before.line_count)
    and @earlier == before.earlier
    and (not before.is_adding_to(run_before) or @is_adding_to(run))
}

// Returns the new block's site.
inline fn Matcher.allocate(
  edit self,
  request: Request,
  batch: Batch,
  line: u32,
  edit run: Run,
) -> u32 {
  spec asked = request.asked(old @batch_sites)
  spec next = (old @ledger).with_alloc(asked)
  proved require @is_reading(batch) and run.lines_before + line == @ledger.lines
  proved require @total_bytes == @ledger.total_bytes
    or (@total_bytes <= @ledger.total_bytes and next.total_bytes <= max_total_bytes)
  claim @is_midway and succeeds == next.is_sound
  claim if succeeds {
    identical(@ledger, next)
      and @goes_on_from(old self, batch, run, old run)
      and @total_bytes == old @total_bytes + request.size
      and next.live.get(request.address) == result
  }

  if request.size > max_total_bytes - @total_bytes { fail Problem.too_many_bytes }
  @total_bytes += request.size
  site = @sites.number(batch.scanner, request.site, batch.new_sites, @batch_sites)
    else fail Problem.malformed(:label_not_utf8)
  spec held = @live.held
  block = @live.add(request.address, request.size, site, run.lines_before + line) catch InUse(e) {
    fail Problem.address_in_use(e.allocated_at)
  }

  event = Event { signed_size: request.size, site, block, line, owner: @owner }
  proof alloc_keeps_it_true(@story, @ledger, held, asked, event, run.lines_before)
  run.add(event)
  (@ledger, @story) = (proof_only(next), proof_only(@story.with_event(event, run.lines_before)))
  site
}

// Returns the freed block's site and size, or none if there's no block.
inline fn Matcher.free(
  edit self,
  address: Address,
  batch: ProofOnly<Batch>,
  line: u32,
  edit run: Run,
) -> (u32, Size)? {
  spec next = (old @ledger).with_free(address)
  proved require @is_reading(batch) and run.lines_before + line == @ledger.lines
  claim @is_midway and succeeds == next.is_sound
  claim if succeeds {
    identical(@ledger, next)
      and @goes_on_from(old self, batch, run, old run)
      and @total_bytes == old @total_bytes
      and if result is some((site, size)) {
        address != syntax.null
          and (old @ledger).live.get(address) == site
          and (old @ledger).size_at(address) == size
      } else {
        address == syntax.null or not (old @ledger).live.has(address)
      }
  }

  if address == syntax.null { return none }
  spec held = @live.held
  freed = @live.remove(address) else {
    if not @settings.skips_unknown_frees { fail Problem.unknown_free }
    @skipped_frees += 1
    @ledger = proof_only(next)
    return none
  }

  Slot { signed_size, site, block, .. } = freed
  event = Event { signed_size, site, block, line, owner: @owner }
  proof free_keeps_it_true(@story, @ledger, held, address, event, run.lines_before)
  run.add(event)
  (@ledger, @story) = (proof_only(next), proof_only(@story.with_event(event, run.lines_before)))
  (site, ~signed_size)
}

inline fn Matcher.reallocate(
  edit self,
  address: Address,
  request: Request,
  batch: Batch,
  line: u32,
  edit run: Run,
) {
  spec next = (old @ledger).with_realloc(address, request.asked(old @batch_sites))
  proved require @is_reading(batch) and run.lines_before + line == @ledger.lines
  proved require @total_bytes == @ledger.total_bytes
    or (@total_bytes <= @ledger.total_bytes and next.total_bytes <= max_total_bytes)
  proved require every realloc in @ledger.reallocs { realloc.line < @ledger.lines }
  claim @is_midway and succeeds == next.is_sound
  claim if succeeds {
    identical(@ledger, next)
      and @goes_on_from(old self, batch, run, old run)
      and @total_bytes == old @total_bytes + request.size
  }

  freed = @free(address, proof_only(batch), line, edit run)
  to = @allocate(request, batch, line, edit run)
  if address == syntax.null { return }
  from = if freed is some((site, _)) { Source.of_site(site) } else { before_trace }
  realloc = Realloc {
    route: Route { from, to: Source.of_site(to) },
    old_size: freed?.1 else 0,
    new_size: request.size,
    line: run.lines_before + line,
  }

  @reallocs.add(realloc, proof_only(@ledger.reallocs))
  @ledger = proof_only(next)
}

fn Matcher.may_own_blocks(self, name: u32) -> Bool {
  if @settings.owner_name is some(owner) { owner == @names.texts[name] } else { true }
}

inline fn Matcher.add_mark(edit self, mark: Mark, edit run: Run) {
  proved require @is_midway

  run.marks.push(mark)
  @story = proof_only(@story.with_mark(mark, run.lines_before))
}

inline fn Matcher.begin(edit self, scanned: u32, batch: Batch, line: u32, edit run: Run) {
  spec next = (old @ledger).with_begin((old @batch_names).get(scanned) else [])
  proved require @is_reading(batch) and run.lines_before + line == @ledger.lines
  claim @is_midway and succeeds == next.is_sound
  claim if succeeds {
    identical(@ledger, next)
      and @goes_on_from(old self, batch, run, old run)
      and @total_bytes == old @total_bytes
  }

  name = @names.number(batch.scanner, scanned, batch.new_names, @batch_names)
    else fail Problem.malformed(:label_not_utf8)
  @operations.push(Operation { name, began_at: run.lines_before + line })
  operation = u32(@operations.size)
  @open.push(Open { operation, outer_owner: @owner })
  may_own = @may_own_blocks(name)
  proof begin_keeps_them_open(old @open, @owner, @ledger.open, @ledger.may_own, operation, may_own)
  if may_own {
    @owner = operation
    @add_mark(Mark { operation, name, is_end: false, line, events_before: run.count }, edit run)
  }

  @ledger = proof_only(next)
}

inline fn Matcher.end(edit self, scanned: u32, batch: Batch, line: u32, edit run: Run) {
  spec next = (old @ledger).with_end((old @batch_names).get(scanned) else [])
  proved require @is_reading(batch) and run.lines_before + line == @ledger.lines
  claim @is_midway and succeeds == next.is_sound
  claim if succeeds {
    identical(@ledger, next)
      and @goes_on_from(old self, batch, run, old run)
      and @total_bytes == old @total_bytes
  }

  Open { operation, outer_owner } = @open.pop() else fail Problem.nothing_to_end
  proof end_keeps_them_open(old @open, @owner, @ledger.open, @ledger.may_own)
  Operation { name, began_at, .. } = @operations[operation - 1]
  if @names.number(batch.scanner, scanned, batch.new_names, @batch_names) != name {
    fail Problem.not_innermost(@names.texts[name], began_at)
  }

  @operations[operation - 1].ended_at = run.lines_before + line
  if @owner == operation {
    @owner = outer_owner
    @add_mark(Mark { operation, name, is_end: true, line, events_before: run.count }, edit run)
  }

  @ledger = proof_only(next)
}

inline fn Matcher.add_entry(edit self, entry: Entry, batch: Batch, line: u32, edit run: Run) {
  spec statement = entry.statement(old @batch_sites, old @batch_names)
  spec next = (old @ledger).with_line(statement)
  proved require @is_reading(batch) and run.lines_before + line == @ledger.lines + 1
  proved require @total_bytes == @ledger.total_bytes
    or (@total_bytes <= @ledger.total_bytes
      and @ledger.total_bytes + statement.bytes() <= max_total_bytes)
  claim @is_midway and succeeds == next.is_sound
  claim if succeeds {
    identical(@ledger, next)
      and @goes_on_from(old self, batch, run, old run)
      and @total_bytes == old @total_bytes + statement.bytes()
  }

  @ledger = proof_only(@ledger.at_next_line())
  match entry {
    :blank => {}
    :begin(name) => @begin(name, batch, line, edit run)
    :end(name) => @end(name, batch, line, edit run)
    :alloc(request) => _ = @allocate(request, batch, line, edit run)
    :free(address) => _ = @free(address, proof_only(batch), line, edit run)
    :realloc(from, request) => @reallocate(from, request, batch, line, edit run)
    :malformed(error) => fail Problem.malformed(error)
  }
}

// Matches the usual rows from `row` on, and returns the first that needs more than that.
inline fn Matcher.add_usual(edit self, batch: Batch, row: Size, line: u32, edit run: Run) -> Size {
  spec statements = batch.statements(old @batch_sites, old @batch_names)
  proved require @is_reading(batch) and run.lines_before + line == @ledger.lines + 1
  proved require row <= batch.line_count
  proved require @ledger.total_bytes + statements[row..].sum(statement => statement.bytes())
    <= max_total_bytes
  claim row <= result <= batch.line_count
    and batch.others_before(result) == batch.others_before(row)
  claim identical(@ledger, (old @ledger).after(statements[row..result]))
  claim @goes_on_from(old self, batch, run, old run) and @total_bytes == old @total_bytes

  end = @live.match_usual(batch, row, @sites.by_scanner[batch.scanner], line, @owner, edit run)
  spec events = run.events[old run.count..run.count]
  proof usual_rows_keep_it_true(old self, batch, row, events, run.lines_before)
  @ledger = proof_only(@ledger.after(statements[row..end]))
  @story = proof_only(@story.with_events(events, run.lines_before))
  end
}

// What the batch's lines say, going by the labels that its scanner has passed on.
pub spec fn Matcher.passage_in(self, batch: Batch) -> Passage {
  statements = batch.statements(
    @sites.known(batch.scanner) + batch.new_sites,
    @names.known(batch.scanner) + batch.new_names,
  )

  Passage { statements, may_be_cut_off: batch.may_be_cut_off }
}

pub spec fn Matcher.has_learned(self, batch: Batch, before: Matcher) -> Bool {
  @sites.known(batch.scanner) == before.sites.known(batch.scanner) + batch.new_sites
    and @names.known(batch.scanner) == before.names.known(batch.scanner) + batch.new_names
}

inline fn Matcher.start_batch(edit self, batch: Batch, edit run: Run) {
  require not @is_midway
  claim @is_reading(batch) and identical(@ledger, old @ledger) and @story == old @story
  claim @lines == @ledger.lines
    and @total_bytes == @ledger.total_bytes
    and run.line_count == old run.line_count
  claim @batch_sites == (old @sites).known(batch.scanner) + batch.new_sites
  claim @batch_names == (old @names).known(batch.scanner) + batch.new_names
  claim @earlier == if run.line_count == 0 { @story } else { old @earlier }
  claim if run.line_count == 0 or (old self).is_adding_to(old run) { @is_adding_to(run) }

  @is_midway = true
  if run.line_count == 0 {
    (run.lines_before, run.count, @earlier) = (@lines, 0, @story)
    run.marks.clear()
    @live.start_run()
  }

  @batch_sites = proof_only(@sites.known(batch.scanner) + batch.new_sites)
  @batch_names = proof_only(@names.known(batch.scanner) + batch.new_names)
  @sites.start_batch(batch.scanner, proof_only(batch.new_sites))
  @names.start_batch(batch.scanner, proof_only(batch.new_names))
  @live.reserve(batch.line_count)
  @live.find_homes(batch)
  run.events.grow_to(run.count + batch.line_count + batch.others.size, Event {})
}

inline fn Matcher.mark_cut_line(edit self) {
  proved require not @is_midway
  claim identical(@ledger, (old @ledger).cut_off())
  claim identical(self, Matcher { ..old self, cut_line: @cut_line, ledger: @ledger })

  (@cut_line, @ledger) = (@lines, proof_only(@ledger.cut_off()))
}

// Adds the events of the trace's next batch to the run. One that has no lines is begun afresh.
pub simd fn Matcher.add(edit self, batch: Batch, edit run: Run) {
  spec passage = (old self).passage_in(batch)
  spec statements = passage.statements
  spec ledger = old @ledger

  // A batch is only taken if none of its lines is at fault, and only refused at the first that is.
  claim if succeeds {
    identical(@ledger, ledger.after_reading(passage)) and @ledger.is_sound
  }

  claim if fails Error(error) { ledger.refuses(passage, error) }
  claim if succeeds { @has_learned(batch, old self) }
  claim if succeeds {
    run.line_count == old run.line_count + batch.line_count
      and (batch.line_count > 0 or @story == old @story)
      and @earlier == (if old run.line_count == 0 { old @story } else { old @earlier })
      and if old run.line_count == 0 or (old self).is_adding_to(old run) { @is_adding_to(run) }
  }

  @start_batch(batch, edit run)
  spec (started, first_run) = (self, run)
  proof bytes_add_up(batch, @batch_sites, @batch_names)

  // Usual rows needn't add up their sizes one by one, unless that finds the line that has too many.
  total_after = @total_bytes + batch.total_bytes()
  is_within_total = total_after <= max_total_bytes
  first_line = u32(@lines - run.lines_before + 1)
  events_before = run.count
  var row: Size = 0, others: Size = 0
  loop {
    invariant row <= batch.line_count and others == batch.others_before(row)
    invariant @goes_on_from(started, batch, run, first_run) and (row > 0 or @story == old @story)
    invariant identical(@ledger, ledger.after(statements[..row]))
    invariant @total_bytes <= @ledger.total_bytes
      and (is_within_total or @total_bytes == @ledger.total_bytes)

    if is_within_total and batch.addresses[row] != other_line {
      spec from = row
      row = @add_usual(batch, row, first_line + u32(row), edit run)
      proof lines_follow_on(ledger, statements, from, row)
    }

    if row == batch.line_count { break }
    line = first_line + u32(row)
    @add_entry(batch.entry(row, edit others), batch, line, edit run) catch problem {
      may_be_cut_off = batch.may_be_cut_off and row == batch.line_count - 1
      fail Error { line: run.lines_before + line, problem, may_be_cut_off }
    }

    row += 1
  }

  if others != batch.others.size { panic("each of a batch's other entries is one of its lines") }
  @sites.end_batch(batch.scanner, batch.new_sites, @batch_sites)
  @names.end_batch(batch.scanner, batch.new_names, @batch_names)
  (@lines, @total_bytes, @is_midway) = (@lines + batch.line_count, Int(total_after), false)
  if batch.may_be_cut_off { @mark_cut_line() }
  @event_count += run.count - events_before
  run.line_count += batch.line_count
  (run.site_limit, run.block_limit) = (@sites.texts.size, @live.number_limit)
}
