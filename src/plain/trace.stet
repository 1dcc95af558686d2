// Builds a trace from its lines, by matching each free with its allocation and each operation's
// end with its beginning. The rest of the plain study can then take the trace to be consistent.
// Only tests run this. The program does the same job in ../matcher.stet.
import ../results {
  Error, Line, Operation, Problem, Route, Settings, Source, before_trace, max_total_bytes,
}
import ../rules { Block, Realloc }
import ../syntax { Address, Request }

pub type Site { pub readonly label: Text, pub readonly blocks: List<Block> = [] }
  claim every later in 0..@blocks.size {
    every earlier in 0..later { @blocks[earlier].allocated_at < @blocks[later].allocated_at }
  }

fn Site.add(edit self, block: Block) {
  require if @blocks.last() is some(newest) { newest.allocated_at < block.allocated_at }

  @blocks.push(block)
}

pub data BlockId { site: u32, index: u32 }

pub type Event = allocate(BlockId) | free(BlockId) | end(operation: u32)

pub type Trace {
  pub readonly sites: List<Site> = [],
  pub readonly operations: List<Operation> = [],
  pub readonly operation_names: List<Text> = [],
  pub readonly events: List<Event> = [],
  pub readonly reallocs: List<Realloc> = [],
  pub readonly skipped_frees: Int = 0,
  pub readonly reentries: List<Line> = [],  // Where an owner began inside one of its name.
  pub readonly cut_line: Line? = none,
}

pub fn Trace.block(self, id: BlockId) -> Block { @sites[id.site].blocks[id.index] }

pub fn Trace.name_of(self, operation: Operation) -> Str { @operation_names[operation.name] }

pub type Builder {
  settings: Settings,
  trace: Trace = Trace {},
  line: Line = 0,
  total_bytes: Int = 0,
  live: Map<Address, BlockId> = Map(),
  open: List<u32> = [],    // The open operations, outermost first.
  owners: List<u32> = [],  // Those of them that may own blocks.
  site_numbers: Map<List<u8>, u32> = Map(),
  name_numbers: Map<List<u8>, u32> = Map(),
}

pub fn Builder.new(take settings: Settings = Settings {}) -> Builder { Builder { settings } }

pub fn Builder.add_line(edit self, text: [u8]) {
  @line += 1
  entry = syntax.parse(text) catch e { fail @error(:malformed(e)) }
  match entry {
    :blank => {}
    :begin(name) => @begin(name)
    :end(name) => @end(name)
    :alloc(request) => _ = @allocate(request)
    :free(address) => _ = @free(address)
    :realloc(from, request) => {
      freed = @free(from)
      new = @allocate(request)
      if from != syntax.null {
        source = if freed is some(id) { Source { number: id.site } } else { before_trace }
        @trace.reallocs.push(Realloc {
          route: Route { from: source, to: Source { number: new.site } },
          old_size: if freed is some(id) { @trace.block(id).size } else { 0 },
          new_size: request.size,
          line: @line,
        })
      }
    }
  }
}

pub fn Builder.finish(take self) -> Trace { take @trace }

pub fn of_text(text: [u8], settings: Settings) -> Trace {
  var builder = Builder.new(settings)
  lines = text.lines()
  if lines.last() is some(last) and not text.ends_with("\n") {
    if not last.trim().is_empty() and not last.trim().starts_with("#") {
      builder.trace.cut_line = lines.size
    }
  }

  for line in lines { builder.add_line(line) }
  builder.finish()
}

fn Builder.error(self, take problem: Problem) -> Error {
  Error { line: @line, problem, may_be_cut_off: @trace.cut_line == @line }
}

fn Builder.label_text(self, label: [u8]) -> Text {
  label.utf8() else fail @error(:malformed(:label_not_utf8))
}

fn Builder.site_number(edit self, label: [u8]) -> u32 {
  if @site_numbers.get(label) is some(number) { return number }
  number = u32(@trace.sites.size)
  @trace.sites.push(Site { label: @label_text(label) })
  @site_numbers[label] = number
  number
}

fn Builder.name_number(edit self, name: [u8]) -> u32 {
  if @name_numbers.get(name) is some(number) { return number }
  number = u32(@trace.operation_names.size)
  @trace.operation_names.push(@label_text(name))
  @name_numbers[name] = number
  number
}

fn Builder.allocate(edit self, request: Request) -> BlockId {
  if request.size > max_total_bytes - @total_bytes { fail @error(:too_many_bytes) }
  @total_bytes += request.size

  site = @site_number(request.site)
  id = BlockId { site, index: u32(@trace.sites[site].blocks.size) }
  if @live.put(request.address, id) is some(other) {
    fail @error(:address_in_use(@trace.block(other).allocated_at))
  }

  block = Block { size: request.size, allocated_at: @line, operation: @owners.last() }
  @trace.sites[site].add(block)
  @trace.events.push(:allocate(id))
  id
}

fn Builder.free(edit self, address: Address) -> BlockId? {
  if address == syntax.null { return none }
  id = @live.swap_remove(address) else {
    if not @settings.skips_unknown_frees { fail @error(:unknown_free) }
    @trace.skipped_frees += 1
    return none
  }

  @trace.sites[id.site].blocks[id.index].freed_at = @line
  @trace.events.push(:free(id))
  id
}

fn Builder.may_own_blocks(self, name: [u8]) -> Bool {
  if @settings.owner_name is some(owner) { owner.bytes == name } else { true }
}

fn Builder.begin(edit self, name: [u8]) {
  operation = Operation { name: @name_number(name), began_at: @line }
  number = u32(@trace.operations.size)
  @trace.operations.push(operation)
  @open.push(number)
  if not @may_own_blocks(name) { return }
  if @owners.any(outer => @trace.operations[outer].name == operation.name) {
    @trace.reentries.push(@line)
  }

  @owners.push(number)
}

fn Builder.end(edit self, name: [u8]) {
  number = @open.pop() else fail @error(:nothing_to_end)
  innermost = @trace.operations[number]
  if @trace.name_of(innermost).bytes != name {
    fail @error(:not_innermost(@trace.name_of(innermost), innermost.began_at))
  }

  if @owners.last() == number { _ = @owners.pop() }
  @trace.operations[number].ended_at = @line
  @trace.events.push(:end(number))
}
