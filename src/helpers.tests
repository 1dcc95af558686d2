// Makes traces for the fast code to be compared with the plain code on.
import random { Rng }
import ./results { Settings }

// When a site's blocks are freed.
type Habit = nested | in_operation | any_time | kept

type Site { label: Text, habit: Habit, sizes: List<Int> }
type Block { address: u64, site: Int, depth: Int }

// Each trace has its own chances, so that some are tidy and others aren't.
type Writer {
  rng: Rng,
  sites: List<Site>,
  names: Int,
  slips: F64,     // The chance that a site breaks its habit,
  oddities: F64,  // that a line is written in an unusual way,
  reuse: F64,     // and that a block gets an address that was freed.
  lines: List<Text> = [],
  live: List<Block> = [],
  spare: List<u64> = [],
  open: List<Text> = [],
}

fn one_of<T: Copy>(edit rng: Rng, choices: [T]) -> T { choices[rng.below(choices.size)] }

fn any_site(edit rng: Rng, number: Int) -> Site {
  limit = one_of(edit rng, [3, 40, 40, 5000, 5000, 70_000, 1 << 40])
  Site {
    label: "{"src/db/".repeat(one_of(edit rng, [0, 1, 1, 1, 3, 9]))}t.c:{number}",
    habit: one_of(edit rng, Habit.all),
    sizes: List.filled_by(one_of(edit rng, [1, 1, 2, 3, 30]), _ => rng.below(limit)),
  }
}

fn Writer.write(edit self, line: Text) {
  if not @rng.chance(@oddities) { return @lines.push(line) }
  @lines.push(one_of(edit @rng, ["", "# note", "free 0x0", "free (nil)"]))
  @lines.push(one_of(edit @rng, [" {line}", "{line}\t", "{line}\r", line.replace(" ", "  ")]))
}

fn Writer.spell(edit self, address: u64) -> Text {
  if @rng.chance(@oddities) { "{address}" } else { "0x{address.hex(1)}" }
}

// Makes a block, and returns the end of its line.
fn Writer.request(edit self) -> Text {
  site = @rng.below(@rng.below(@sites.size) + 1)
  address = if not @spare.is_empty() and @rng.chance(@reuse) {
    @spare.swap_remove(@rng.below(@spare.size))
  } else {
    (u64(@rng.below(1 << 40) >> @rng.below(40)) << 24) + u64(@lines.size + 1)
  }

  @live.push(Block { address, site, depth: @open.size })
  size = if @rng.chance(@slips) { @rng.below(50) } else { one_of(edit @rng, @sites[site].sizes) }
  "{@spell(address)} {size} {@sites[site].label}"
}

// Frees a block, and returns its address.
fn Writer.release(edit self, at: Int) -> Text {
  address = @live.remove(at).address
  @spare.push(address)
  @spell(address)
}

fn Writer.block_to_free(edit self) -> Int? {
  if @live.is_empty() { return none }
  at = @live.size - 1 - @rng.below(@rng.below(@live.size) + 1)
  if @rng.chance(@slips) { return at }
  site = @live[at].site
  match @sites[site].habit {
    :nested => @live.find_last_where(block => block.site == site)
    :in_operation | :any_time => at
    :kept => none
  }
}

fn Writer.end_operation(edit self) {
  for at in reverse 0..@live.size {
    block = @live[at]
    is_due = block.depth == @open.size and @sites[block.site].habit is :nested | :in_operation
    if is_due and not @rng.chance(@slips) { @write("free {@release(at)}") }
  }

  if @open.pop() is some(name) { @write("end {name}") }
}

fn Writer.step(edit self) {
  roll = @rng.below(20)
  if roll == 0 or @open.is_empty() and not @rng.chance(@slips) {
    @open.push("op{@rng.below(@names)}")
    @write("begin {@open[@open.size - 1]}")
  } else if roll <= 2 {
    @end_operation()
  } else if roll <= 11 {
    @write("alloc {@request()}")
  } else if @block_to_free() is some(at) {
    @write(if roll == 12 { "realloc {@release(at)} {@request()}" } else { "free {@release(at)}" })
  }
}

// The lines of a trace that has no fault.
pub fn any_lines(edit rng: Rng, steps: Int) -> List<Text> {
  var writer = Writer {
    rng: random.new(u64(rng.below(1 << 60))),
    sites: List.filled_by(one_of(edit rng, [1, 3, 8, 40]), number => any_site(edit rng, number)),
    names: one_of(edit rng, [1, 3, 100]),
    slips: one_of(edit rng, [0.0, 0.0, 0.01, 0.2]),
    oddities: one_of(edit rng, [0.0, 0.0, 0.02, 0.5]),
    reuse: one_of(edit rng, [0.0, 0.9, 1.0]),
  }

  for _ in 0..steps { writer.step() }
  while not writer.open.is_empty() and rng.chance(0.8) { writer.end_operation() }
  take writer.lines
}

// The lines of a trace for `--mid-run`, which frees and reallocs some blocks that it doesn't have.
pub fn any_mid_run_lines(edit rng: Rng, steps: Int) -> List<Text> {
  var lines = any_lines(edit rng, steps)
  lines.retain(line => not line.trim().starts_with("alloc") or rng.chance(0.7))
  lines
}

// A trace in which a line may have been dropped, repeated or damaged, and the last cut off.
pub fn any_trace(edit rng: Rng, steps: Int) -> List<u8> {
  var lines = any_lines(edit rng, steps).map(line => concat([line, "\n"]))
  if not lines.is_empty() and rng.chance(0.3) {
    at = rng.below(lines.size)
    match rng.below(3) {
      0 => lines.remove(at)
      1 => lines.insert(at + rng.below(min(5, lines.size - at)), copy lines[at])
      else => lines[at][rng.below(lines[at].size)] = one_of(edit rng, [u8(0xff), '7', ' '])
    }
  }

  if rng.chance(0.3) and edit lines.last() is some(last) { last.truncate(rng.below(last.size)) }
  lines.flatten()
}

// These may match all of a generated trace's sites, some of them, or none.
pub fn any_prefixes(edit rng: Rng) -> List<List<u8>> {
  choices = ["s", "t", "src/db/t.c:0", "src/db/t.c:1", "src/db/s", "T", "db"]
  List.filled_by(rng.between(1, 3), _ => copy one_of(edit rng, choices).bytes)
}

pub fn any_settings(edit rng: Rng) -> Settings {
  Settings {
    owner_name: if rng.chance(0.2) { "op0" } else { none },
    skips_unknown_frees: rng.chance(0.3),
    max_examples: one_of(edit rng, [1, 2, 3, 10, Int.max_value()]),
    max_splits: if rng.chance(0.5) { one_of(edit rng, [1, 2, 5, Int.max_value()]) } else { none },
    ignored_prefixes: if rng.chance(0.3) { any_prefixes(edit rng) } else { [] },
  }
}

// Cuts a trace into pieces of whole lines.
pub fn any_pieces(edit rng: Rng, trace: [u8]) -> List<[u8]> {
  limit = one_of(edit rng, [100, 3000, 100_000])
  var pieces = List<[u8]>(), at = 0
  while at < trace.size {
    near = min(at + rng.below(limit), trace.size)
    end = min(near + trace[near..].find_or_end('\n') + 1, trace.size)
    pieces.push(trace[at..end])
    at = end
  }

  pieces
}
