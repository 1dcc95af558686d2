// Compares whole studies with a slow model. The model is written from the spec's words, and looks
// at one moment of the trace at a time. It calls none of the program's code.
import random
import ../results { Cost, Pattern, Settings, before_trace }
import ./helpers { trace_of }
import ./study

type SiteName = a | b
type Bytes = Int where it is 0 | 16 | 17
type Pick = Int where 0 <= it <= 2  // Which live block to free, counting back from the newest.

type Step =
  | alloc(SiteName, Bytes)
  | free(Pick)
  | realloc(Pick, SiteName, Bytes)
  | realloc_unknown(SiteName, Bytes)
  | realloc_to_nothing(Pick, SiteName)
  | begin
  | end

// `operation` is the line where the block's operation began.
data Allocation { site: SiteName, size: Int, born: Int, died: Int? = none, operation: Int? }

// A block's address is the line that allocated it.
type Model {
  lines: List<Text> = [],
  blocks: List<Allocation> = [],
  open: List<Int> = [],
  ends: Map<Int, Int> = Map(),
  unknown_reallocs: List<Int> = [],
}

fn Model.now(self) -> Int { @lines.size + 1 }

fn Model.allocate(edit self, site: SiteName, size: Int) -> Text {
  @blocks.push(Allocation { site, size, born: @now(), operation: @open.last() })
  "{@now()} {size} {site.name}"
}

fn Model.free(edit self, pick: Pick) -> Int {
  live = @blocks.filter(block => block.died is none).reversed()
  if live.is_empty() { return 0 }
  address = live[pick % live.size].born
  now = @now()
  for edit block in @blocks {
    if block.born == address { block.died = now }
  }

  address
}

fn Model.take_step(edit self, step: Step) {
  line = match step {
    :alloc(site, size) => "alloc {@allocate(site, size)}"
    :free(pick) => "free {@free(pick)}"
    :realloc(pick, site, size) => "realloc {@free(pick)} {@allocate(site, size)}"
    :realloc_unknown(site, size) => {
      @unknown_reallocs.push(@now())
      "realloc {@now()} {@allocate(site, size)}"
    }
    :realloc_to_nothing(pick, site) => "realloc {@free(pick)} (nil) 0 {site.name}"
    :begin => {
      @open.push(@now())
      "begin x"
    }
    :end => {
      began = @open.pop() else return
      @ends[began] = @now()
      "end x"
    }
  }

  @lines.push(line)
}

fn is_live_after(block: Allocation, line: Int) -> Bool {
  block.born <= line and not (block.died is some(died) and died <= line)
}

// The line at which a block breaks a pattern, if it does.
fn Model.offense(self, pattern: Pattern, block: Allocation) -> Int? {
  peers = @blocks.filter(peer => peer.site == block.site)
  match pattern {
    :stack => {
      died = try block.died
      newest = try peers.last_where(peer => is_live_after(peer, died - 1))
      if newest == block { none } else { died }
    }
    :pool => {
      usual = try peers.min_by(one => (-peers.count(other => other.size == one.size), one.born))
      if block.size == usual.size { none } else { block.born }
    }
    :arena => {
      began = block.operation else return block.born
      end = @ends.get(began) else return if block.died is none { block.born } else { none }
      if is_live_after(block, end) { end } else { none }
    }
  }
}

// The most bytes that these blocks ever hold at once. With no pattern, they're on the heap.
fn Model.peak(self, blocks: [Allocation], pattern: Pattern?) -> Int {
  var peak = 0
  for line in 1..@now() {
    var held = 0
    for block in blocks {
      freed = if pattern == :arena { @ends.get(block.operation else 0) } else { block.died }
      room = if pattern is none { block.size } else if block.size <= 16 { 16 } else { 32 }
      if is_live_after(Allocation { ..block, died: freed }, line) { held += room }
    }

    peak = max(peak, held)
  }

  peak
}

fn Model.cost(self, blocks: [Allocation], pattern: Pattern?) -> Cost {
  calls = blocks.size + blocks.count(block => block.died is not none)
  Cost { heap_calls: if pattern is none { calls } else { 2 }, peak_bytes: @peak(blocks, pattern) }
}

// The blocks of each pool that `--split` adds, best first, given those that would be on the heap.
fn Model.splits(self, on_heap: [Allocation], max_splits: Int) -> List<List<Allocation>> {
  var left =
    on_heap.map(one => on_heap.filter(other => (other.site, other.size) == (one.site, one.size)))
  var chosen = List<List<Allocation>>()
  while chosen.size < max_splits {
    best = copy (left.max_by(pool => (@cost(pool, none).heap_calls, -pool[0].born)) else break)
    if @cost(best, none).heap_calls - 2 < 1 { break }
    left.retain(pool => pool != best)
    chosen.push(best)
  }

  chosen
}

data Warning { from: Text, to: Text, count: Int, first_at: Int }

fn pool_name(site: Str, size: Int) -> Text { "{site}'s pool for {size}" }

// A block goes by the name of its split's pool if it has one, or else by its site's.
fn name_for(block: Allocation, allocators: Map<Text, Text>) -> Text {
  pool = pool_name(block.site.name, block.size)
  if allocators.has(pool) { pool } else { block.site.name }
}

// A realloc is a line where one block dies, or an unknown one does, and another is born.
fn Model.warnings(self, allocators: Map<Text, Text>) -> List<Warning> {
  crossing = @blocks.filter_map(new => {
    to = name_for(new, allocators)
    if @unknown_reallocs.has(new.born) and allocators[to] != "the heap" {
      return Warning { from: "unknown", to, count: 1, first_at: new.born }
    }

    from = name_for(try @blocks.first_where(block => block.died == new.born), allocators)
    if allocators[from] == allocators[to] { return none }
    Warning { from, to, count: 1, first_at: new.born }
  })

  crossing.filter_map(one => {
    alike = crossing.filter(other => other.from == one.from and other.to == one.to)
    if alike[0] == one { Warning { ..one, count: alike.size } } else { none }
  })
}

// Returns the patterns that were proposed.
fn compare(steps: [Step], max_splits: Int = 0, ignored: [SiteName] = []) -> List<Pattern> {
  var model = Model {}
  for step in steps { model.take_step(step) }
  trace = trace_of(model.lines.join(";"), Settings {
    skips_unknown_frees: not model.unknown_reallocs.is_empty(),
  })

  actual = study.run(trace, Int.max_value(), max_splits, ignored.map(site => copy site.name.bytes))
  expect actual.before == model.cost(model.blocks, none)
  expect actual.findings.size == Set.of(model.blocks.map(block => block.site)).size

  var parts = List<Cost>(), on_heap = List<Allocation>(), in_arena = List<Allocation>()
  var allocators = Map<Text, Text>()
  for finding in actual.findings {
    label = trace.sites[finding.site].label
    blocks = model.blocks.filter(block => block.site.name == label)
    expect finding.on_heap == model.cost(blocks, none)
    var proposal: Pattern? = none
    for pattern in Pattern.all {
      trial = finding.trial(pattern)
      offenses = blocks.filter_map(block => model.offense(pattern, block))
      expect trial.verdict.examples.map(spoiler => spoiler.line()) == offenses
      expect trial.verdict.spoiler_count == offenses.size
      expect trial.cost == if offenses.is_empty() { model.cost(blocks, pattern) } else { none }
      if proposal is none and offenses.is_empty() and finding.on_heap.heap_calls > 2 {
        proposal = pattern
      }
    }

    expect finding.is_ignored == ignored.has(blocks[0].site)
    if ignored.has(blocks[0].site) { proposal = none }
    expect finding.proposal == proposal
    match proposal {
      none => on_heap.extend(blocks)
      some(:arena) => in_arena.extend(blocks)
      some(pattern) => parts.push(model.cost(blocks, pattern))
    }

    allocators[label] = match proposal {
      none => "the heap"
      some(:arena) => "the arena"
      some(pattern) => "{label}'s {pattern.name}"
    }
  }

  splits = model.splits(on_heap.filter(block => not ignored.has(block.site)), max_splits)
  expect actual.splits.size == splits.size
  var sources = trace.sites.map(site => site.label)
  for number, blocks in splits {
    split = actual.splits[number]
    expect trace.sites[split.site].label == blocks[0].site.name and split.size == blocks[0].size
    expect split.blocks == blocks.size and split.first_at == blocks[0].born
    expect split.on_heap == model.cost(blocks, none) and split.bytes == model.peak(blocks, :pool)
    parts.push(model.cost(blocks, :pool))
    on_heap.retain(block => not blocks.has(block))
    name = pool_name(blocks[0].site.name, blocks[0].size)
    allocators[name] = name
    sources.push(name)
  }

  parts.push(model.cost(on_heap, none))
  if not in_arena.is_empty() { parts.push(model.cost(in_arena, :arena)) }
  expect actual.after.total.heap_calls == parts.sum(part => part.heap_calls)
  expect actual.after.total.peak_bytes == parts.sum(part => part.peak_bytes)
  expect model.warnings(allocators) == actual.crossings.map(crossing => Warning {
    from: if crossing.route.from == before_trace {
      "unknown"
    } else {
      sources[crossing.route.from.number]
    },
    to: sources[crossing.route.to.number],
    count: crossing.count,
    first_at: crossing.first_at,
  })

  actual.findings.filter_map(finding => finding.proposal)
}

test "a study agrees with the model" (steps: List<Step>) { _ = compare(steps) }

// With no operations, most sites get no proposal.
fn any_step(edit rng: random.Rng) -> Step {
  (pick, site, size) = (rng.below(3), SiteName.all[rng.below(2)], [0, 16, 17][rng.below(3)])
  match rng.below(4) {
    0 => :free(pick)
    1 => :realloc(pick, site, size)
    2 if rng.chance(0.2) => :realloc_unknown(site, size)
    else => :alloc(site, size)
  }
}

test "a study that splits sites agrees with the model" (seed: u64) {
  var rng = random.new(seed)
  steps = List.filled_by(rng.below(40), _ => any_step(edit rng))
  _ = compare(steps, 1 + rng.below(7))
}

// Operations that free all that they allocate, which generated steps seldom make.
fn tidy_operation(edit rng: random.Rng, depth: Int) -> List<Step> {
  var steps: List<Step> = [:begin]
  count = rng.between(1, 3)
  for _ in 0..count {
    steps.push(:alloc(SiteName.all[rng.below(2)], [0, 16, 16, 17][rng.below(4)]))
    if depth > 0 and rng.chance(0.4) { steps.append(tidy_operation(edit rng, depth - 1)) }
  }

  for left in reverse 1..=count { steps.push(:free(rng.below(left))) }
  steps.push(:end)
  steps
}

test "a study of nested, tidy operations agrees with the model" {
  var rng = random.new(1), proposed = Set<Pattern>()
  for _ in 0..300 {
    proposed.extend(compare(tidy_operation(edit rng, 2) + tidy_operation(edit rng, 1)))
  }

  expect proposed.size == 3
}

test "a study that ignores sites agrees with the model" (seed: u64) {
  var rng = random.new(seed)
  ignored = SiteName.all.filter(_ => rng.chance(0.5))
  _ = compare(List.filled_by(rng.below(40), _ => any_step(edit rng)), rng.below(4), ignored)
  _ = compare(tidy_operation(edit rng, 2) + tidy_operation(edit rng, 1), rng.below(4), ignored)
}
