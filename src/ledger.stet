// What a trace means: the blocks, reallocs and operations that its lines describe, and whether it
// has a fault. The program doesn't keep a ledger, but the matcher is proved against one.
import ./numbering { Labeling, with_label }
import ./past { with_free }
import ./results {
  Error, Line, Operation, Pattern, Results, Route, Settings, Source, before_trace, max_total_bytes,
  unseen,
}
import ./rules {
  Block, Realloc, are_best_splits, begins_with_any, is_plan_for, is_right_about, names_its_owners,
  reentry_lines, stays_on_heap, sums_up, warns_of, warns_of_reentries,
}
import ./syntax { Address, null }

pub spec data Asked { address: Address, size: Size, site: List<u8> }

// What one line says.
pub spec type Statement =
  | blank
  | begin(name: List<u8>)
  | end(name: List<u8>)
  | alloc(Asked)
  | free(Address)
  | realloc(from: Address, Asked)
  | malformed

pub spec fn Statement.bytes(self) -> Int {
  if self is :alloc(asked) | :realloc(_, asked) { asked.size } else { 0 }
}

// Some lines of a trace. They may be cut off if the last has no line feed, and isn't blank or a
// comment.
pub spec data Passage { statements: List<Statement>, may_be_cut_off: Bool }

// A site's blocks, oldest first, and where each of them was.
pub spec data Account { blocks: List<Block> = [], addresses: List<Address> = [] }

pub spec fn Account.latest_at(self, address: Address) -> Int? {
  @addresses.find_last_where(other => other == address)
}

pub spec data Ledger {
  settings: Settings,
  is_sound: Bool = true,  // No line so far is at fault.
  lines: Int = 0,
  total_bytes: Int = 0,
  skipped_frees: Int = 0,
  cut_line: Int? = none,  // The line that may be cut off.
  site_labels: Labeling = [],
  accounts: List<Account> = [],             // For each of those sites.
  live: SpecMap<Address, u32> = SpecMap(),  // The site of the live block at each address.
  reallocs: List<Realloc> = [],
  names: Labeling = [],
  operations: List<Operation> = [],
  may_own: List<Bool> = [],  // For each of those operations.
  open: List<Int> = [],      // The outermost comes first.
}

pub spec fn Ledger.account(self, site: Int) -> Account { @accounts.get(site) else Account {} }

pub spec fn Ledger.blocks_by_site(self) -> [List<Block>] {
  @accounts.map(account => account.blocks)
}

spec fn Ledger.line(self) -> Line { max(0, min(@lines, unseen)) }

spec fn Ledger.at_fault(self) -> Ledger { Ledger { ..self, is_sound: false } }

// The innermost of these operations that may own blocks.
pub spec fn owner_among(open: [Int], may_own: [Bool]) -> u32? {
  innermost = try open.last()
  if may_own.get(innermost) == true {
    u32.of(innermost)
  } else {
    owner_among(open[..open.size - 1], may_own)
  }
}

spec fn Ledger.with_account(self, site: Int, account: Account) -> Ledger {
  if 0 <= site < @accounts.size {
    return Ledger { ..self, accounts: @accounts.with_item_at(site, account) }
  }

  Ledger { ..self, accounts: @accounts + [account] }
}

pub spec fn Ledger.with_alloc(self, asked: Asked) -> Ledger {
  site_labels = with_label(@site_labels, asked.site)
  site = site_labels.find(asked.site) else 0
  block = Block { size: asked.size, allocated_at: @line(), operation: owner_among(@open, @may_own) }
  account = Account {
    blocks: @account(site).blocks + [block],
    addresses: @account(site).addresses + [asked.address],
  }

  Ledger {
    ..@with_account(site, account),
    is_sound: @is_sound
      and is_utf8(asked.site)
      and not @live.has(asked.address)
      and @total_bytes + asked.size <= max_total_bytes,
    total_bytes: @total_bytes + asked.size,
    site_labels,
    live: @live.with_entry(asked.address, u32.wrap(min(site, u32.max_value()))),
  }
}

pub spec fn Ledger.with_free(self, address: Address) -> Ledger {
  if address == null { return self }
  site = @live.get(address) else {
    if not @settings.skips_unknown_frees { return @at_fault() }
    return Ledger { ..self, skipped_frees: @skipped_frees + 1 }
  }

  account = @account(site)
  index = account.latest_at(address) else return @at_fault()
  if index >= account.blocks.size { return @at_fault() }
  freed = Account { ..account, blocks: with_free(account.blocks, index, @line()) }
  Ledger { ..@with_account(site, freed), live: @live.without(address) }
}

// The size of the live block at this address.
pub spec fn Ledger.size_at(self, address: Address) -> Size? {
  account = @account(try @live.get(address))
  account.blocks.get(try account.latest_at(address))?.size
}

pub spec fn Ledger.with_realloc(self, address: Address, asked: Asked) -> Ledger {
  after = @with_free(address).with_alloc(asked)
  if address == null { return after }
  new_site = after.live.get(asked.address) else return after
  from = if @live.get(address) is some(number) { Source { number } } else { before_trace }
  (to, old_size) = (Source { number: new_site }, @size_at(address) else 0)
  realloc = Realloc { route: Route { from, to }, old_size, new_size: asked.size, line: @line() }
  Ledger { ..after, reallocs: @reallocs + [realloc] }
}

pub spec fn Ledger.with_begin(self, name: [u8]) -> Ledger {
  names = with_label(@names, name)
  number = u32.of(names.find(name) else 0) else 0
  may_own = if @settings.owner_name is some(owner) { owner.bytes == name } else { true }
  Ledger {
    ..self,
    is_sound: @is_sound and is_utf8(name),
    names,
    operations: @operations + [Operation { name: number, began_at: @line() }],
    may_own: @may_own + [may_own],
    open: @open + [@operations.size],
  }
}

pub spec fn Ledger.with_end(self, name: [u8]) -> Ledger {
  index = @open.last() else return @at_fault()
  innermost = @operations.get(index) else return @at_fault()
  Ledger {
    ..self,
    is_sound: @is_sound and @names.get(innermost.name) == name,
    operations: @operations.with_item_at(index, Operation { ..innermost, ended_at: @line() }),
    open: @open[..@open.size - 1],
  }
}

pub spec fn Ledger.at_next_line(self) -> Ledger { Ledger { ..self, lines: @lines + 1 } }

pub spec fn Ledger.with_line(self, statement: Statement) -> Ledger {
  next = @at_next_line()
  match statement {
    :blank => next
    :begin(name) => next.with_begin(name)
    :end(name) => next.with_end(name)
    :alloc(asked) => next.with_alloc(asked)
    :free(address) => next.with_free(address)
    :realloc(from, asked) => next.with_realloc(from, asked)
    :malformed => next.at_fault()
  }
}

pub spec fn Ledger.after(self, statements: [Statement]) -> Ledger {
  claim result.lines == @lines + statements.size and result.cut_line == @cut_line
  claim result.total_bytes == @total_bytes + statements.sum(statement => statement.bytes())

  last = statements.last() else return self
  @after(statements[..statements.size - 1]).with_line(last)
}

pub proof fn lines_follow_on(ledger: Ledger, statements: [Statement], from: Int, to: Int) {
  require 0 <= from <= to <= statements.size
  decreases to
  claim identical(
    ledger.after(statements[..from]).after(statements[from..to]),
    ledger.after(statements[..to]),
  )

  if to > from { lines_follow_on(ledger, statements, from, to - 1) }
}

// Of the lines after those that the ledger has had, this is the first that's at fault.
pub spec fn Ledger.is_first_fault(self, line: Int, statements: [Statement]) -> Bool {
  row = line - @lines - 1
  0 <= row < statements.size
    and @after(statements[..row]).is_sound
    and not @after(statements[..=row]).is_sound
}

pub spec fn Ledger.cut_off(self) -> Ledger { Ledger { ..self, cut_line: @lines } }

pub spec fn Ledger.after_reading(self, passage: Passage) -> Ledger {
  after = @after(passage.statements)
  if passage.may_be_cut_off { after.cut_off() } else { after }
}

// What a right refusal is. It's of the passage's first faulty line, and says that the line may be
// cut off just if it may.
pub spec fn Ledger.refuses(self, passage: Passage, error: Error) -> Bool {
  is_last = error.line == @lines + passage.statements.size
  @is_first_fault(error.line, passage.statements)
    and error.may_be_cut_off == (is_last and passage.may_be_cut_off)
}

// What right results are. The trace has no fault, and the results have its sites and its operations
// by their own names. The verdicts, the plan and the splits are right for its blocks, ignored sites
// stay on the heap, and there are just the warnings that it calls for.
pub spec fn Ledger.bears_out(self, results: Results) -> Bool {
  @is_sound
    and results.findings.size == @site_labels.size
    and (every site, finding in results.findings { finding.label.bytes == @site_labels[site] })
    and (every site, label in @site_labels {
      is_ignored = begins_with_any(label, @settings.ignored_prefixes)
      results.findings[site].is_ignored == is_ignored
        and if is_ignored { stays_on_heap(results, site) }
    })
    and results.operation_names.size == @names.size
    and (every number, name in results.operation_names { name.bytes == @names[number] })
    and results.operations == @operations.size
    and results.skipped_frees == @skipped_frees
    and results.cut_line == @cut_line
    and warns_of_reentries(
      results.reentries,
      reentry_lines(@operations, results.operation_names, @settings.owner_name),
    )
    and is_plan_for(results.plan, results.findings)
    and are_best_splits(
      results.splits,
      @settings.max_splits else 0,
      results.findings,
      @blocks_by_site(),
    )
    and warns_of(results.crossings, @reallocs, results.findings.size, results.plan, results.splits)
    and (every site: u32 {
      if results.findings.get(site) is some(finding) {
        blocks = @account(site).blocks
        sums_up(finding, blocks) and names_its_owners(finding, blocks, @operations)
      }
    })
    and every site: u32 {
      every pattern: Pattern {
        is_right_about(results, site, pattern, @account(site).blocks, @operations)
      }
    }
}

// A trace with no fault has none in any of its first lines, and has no line that's malformed.
pub proof fn a_fault_is_never_forgotten(ledger: Ledger, statements: [Statement]) {
  require ledger.after(statements).is_sound
  decreases statements.size
  claim every count in 0..=statements.size { ledger.after(statements[..count]).is_sound }
  claim every statement in statements { statement != :malformed }

  if not statements.is_empty() {
    a_fault_is_never_forgotten(ledger, statements[..statements.size - 1])
  }
}

// Each block is allocated while its operation is open, and before it's freed.
spec fn Ledger.is_in_order(self) -> Bool {
  (every depth, index in @open {
    @operations.get(index) is some(operation)
      and operation.ended_at == unseen
      and every outer in 0..depth { @open[outer] < index }
  })
    and (every operation in @operations { operation.began_at <= @lines })
    and every account in @accounts {
      every block in account.blocks {
        block.allocated_at <= @lines
          and block.allocated_at < block.freed_at
          and if block.operation is some(index) {
            @operations.get(index) is some(operation)
              and operation.began_at < block.allocated_at < operation.ended_at
          }
      }
    }
}

pub proof fn owner_may_own(open: [Int], may_own: [Bool]) {
  claim if owner_among(open, may_own) is some(index) {
    may_own.get(index) == true and open.has(index)
  }
}

proof fn line_keeps_order(ledger: Ledger, statement: Statement) {
  require ledger.is_in_order(), 0 <= ledger.lines < unseen - 1
  claim ledger.with_line(statement).is_in_order()

  owner_may_own(ledger.open, ledger.may_own)
}

// So a block that's said to outlive its operation really was live at that one's end.
pub proof fn lives_are_in_order(settings: Settings, statements: [Statement]) {
  require statements.size < unseen
  decreases statements.size
  claim Ledger { settings }.after(statements).is_in_order()

  if statements.last() is some(last) {
    lives_are_in_order(settings, statements[..statements.size - 1])
    line_keeps_order(Ledger { settings }.after(statements[..statements.size - 1]), last)
  }
}
