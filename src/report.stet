// Puts a study into words.
import parallel
import printf
import unicode
import ./results {
  Cost, Example, Finding, Operation, Pattern, Results, Source, Split, calls_per_buffer,
  cut_off_warning, unseen,
}

// How many of the operations that release a site's arena are named.
const max_named_operations = 3

const findings_per_part = 100

fn bytes(count: Int) -> Text { count.with_noun("byte") }

fn signed(number: Int) -> Text {
  (if number > 0 { "+" } else { "" }) + number.with_commas()
}

fn label(finding: Finding) -> Text { printf.replace_control_chars(finding.label) }

fn quoted(name: Str) -> Text { "'{printf.replace_control_chars(name)}'" }

fn describe_operation(names: [Text], operation: Operation) -> Text {
  "{quoted(names[operation.name])} from line {operation.began_at}"
}

fn describe_example(names: [Text], example: Example) -> Text {
  older = "the block from line {example.allocated_at}"
  what = match example.offense {
    :freed_early(_, newer_at) => "frees {older} while the one from line {newer_at} is live"
    :odd_size(size, usual) => "allocates {bytes(size)}, where the usual size is {bytes(usual)}"
    :no_operation => "allocates a block that no operation owns"
    :outlives(operation, freed_at) => {
      fate = if freed_at == unseen { "never freed" } else { "live until line {freed_at}" }
      "ends {describe_operation(names, operation)}, but {older} is {fate}"
    }
    :unfinished(operation) => {
      "allocates a block that's never freed, and {describe_operation(names, operation)} never ends"
    }
  }

  "line {example.line()} {what}"
}

fn add_rejection(edit out: Text, names: [Text], spoiler_count: Int, examples: [Example]) {
  out.add("rejected: spoiled by {spoiler_count.with_noun("block")}\n")
  for example in examples { out.add("           {describe_example(names, example)}\n") }
  hidden = spoiler_count - examples.size
  if hidden > 0 { out.add("           and {hidden.with_commas()} more\n") }
}

fn releasing_operations(names: [Text], finding: Finding) -> Text {
  named = finding.released_by.first_items(max_named_operations).map(name => quoted(names[name]))
  others = finding.released_by.size - named.size
  named.join(", ") + if others > 0 { " and {others.with_noun("other")}" } else { "" }
}

// What a programmer needs to know to set up the allocator, beside its size.
fn setup(names: [Text], finding: Finding, pattern: Pattern) -> Text {
  match pattern {
    :stack => ""
    :pool => ", for blocks of {bytes(finding.first_size)}"
    :arena => ", released at the end of {releasing_operations(names, finding)}"
  }
}

fn describe_gain(before: Cost, after: Cost) -> Text {
  saved = before.heap_calls - after.heap_calls
  work = if saved > 0 { "saves {saved.with_noun("heap call")}" } else { "saves nothing" }
  extra = after.peak_bytes - before.peak_bytes
  "{work}, takes {bytes(after.peak_bytes)} ({extra.with_commas()} extra)"
}

fn add_finding(edit out: Text, names: [Text], finding: Finding) {
  out.add("\n{label(finding)}\n  {finding.blocks.with_noun("block")}")
  if finding.never_freed > 0 {
    out.add(" ({finding.never_freed.with_commas()} never freed)")
  }

  out.add(", {finding.on_heap.heap_calls.with_noun("heap call")}")
  out.add(", peak of {bytes(finding.on_heap.peak_bytes)}\n")

  for pattern in Pattern.all {
    out.add("  {pattern.name.pad_end(5)}  ")
    match finding.trials[Int(pattern)] {
      :fits(cost) => {
        status = if finding.proposal == pattern { "PROPOSED" } else { "fits" }
        gain = describe_gain(finding.on_heap, cost)
        out.add("{status}: {gain}{setup(names, finding, pattern)}\n")
      }
      :rejected(spoiler_count, examples) => add_rejection(edit out, names, spoiler_count, examples)
    }
  }
}

fn add_splits(edit out: Text, finding: Finding, splits: [Split]) {
  saved = splits.sum(split => split.on_heap.heap_calls - calls_per_buffer)
  left = finding.blocks - splits.sum(split => split.blocks)
  out.add("  split  PROPOSED: saves {saved.with_noun("heap call")}")
  out.add(", and leaves {left.with_noun("block")} on the heap\n")
  for split in splits {
    gain =
      describe_gain(split.on_heap, Cost { heap_calls: calls_per_buffer, peak_bytes: split.bytes })
    out.add(
      "           a pool for {split.blocks.with_noun("block")} of {bytes(split.size)} {gain}\n"
    )
  }
}

fn totals_table(before: Cost, after: Cost) -> Text {
  rows: List<List<Text>> = [
    ["", "heap calls", "peak bytes"],
    ["as traced", before.heap_calls.with_commas(), before.peak_bytes.with_commas()],
    ["as proposed", after.heap_calls.with_commas(), after.peak_bytes.with_commas()],
    [
      "change",
      signed(after.heap_calls - before.heap_calls),
      signed(after.peak_bytes - before.peak_bytes),
    ],
  ]

  unicode.format_table(rows, [:left, :right, :right])
}

fn split_row(finding: Finding, split: Split) -> List<Text> {
  [Pattern.pool.name, split.bytes.with_commas(), "{label(finding)}, blocks of {bytes(split.size)}"]
}

fn plan_table(study: Results) -> Text {
  if study.plan.is_empty() and study.splits.is_empty() {
    return "No site would gain from a stack, a pool or an arena.\n"
  }

  var rows: List<List<Text>> = [["proposed", "bytes", "for"]]
  rows.append(parallel.map(study.splits, split => split_row(study.findings[split.site], split)))
  for proposal in study.plan {
    labels = proposal.sites.map(site => label(study.findings[site]))
    rows.push([proposal.pattern.name, proposal.bytes.with_commas(), labels[0]])
    for other in labels[1..] { rows.push(["", "", other]) }
  }

  unicode.format_table(rows, [:left, :right, :left])
}

fn label_and_allocator(study: Results, source: Source) -> Text {
  match source.origin(study.findings.size) {
    :before_trace => "from before the trace"
    :site(site) => {
      finding = study.findings[site]
      "{label(finding)} ({finding.proposal?.name else "heap"})"
    }
    :split(index) => {
      split = study.splits[index]
      "{label(study.findings[split.site])} (pool for {bytes(split.size)})"
    }
  }
}

fn add_crossings(edit out: Text, study: Results) {
  if study.crossings.is_empty() { return }
  out.add(
    "\nThese reallocs cross allocators, so each must become an allocation, a copy and a free:\n"
  )
  for crossing in study.crossings {
    from = label_and_allocator(study, crossing.route.from)
    to = label_and_allocator(study, crossing.route.to)
    blocks = crossing.count.with_noun("block")
    out.add("  {from} to {to}: {blocks}, first at line {crossing.first_at}\n")
  }
}

fn add_ignored(edit out: Text, findings: [Finding]) {
  sites = findings.count(finding => finding.is_ignored)
  if sites == 0 { return }
  blocks = findings.sum(finding => if finding.is_ignored { finding.blocks } else { 0 })
  out.add("Ignored {sites.with_noun("site")}, with {blocks.with_noun("block")}\n")
}

// Returns the report in parts, to be printed one after another.
pub fn write(study: Results) -> List<Text> {
  blocks = study.findings.sum(finding => finding.blocks)
  var out = "{blocks.with_noun("block")} from {study.findings.size.with_noun("site")}"
  out.add(", and {study.operations.with_noun("operation")}\n")
  if study.skipped_frees > 0 {
    out.add("Skipped {study.skipped_frees.with_noun("free")} of blocks that aren't in the trace\n")
  }

  add_ignored(edit out, study.findings)
  if study.reentries is some(found) {
    out.add("Found {found.count.with_noun("operation")} inside another of the same name, ")
    out.add("first at line {found.first_at}: use no arena unless they really nest\n")
  }

  if study.cut_line is some(line) { out.add("Line {line} {cut_off_warning}\n") }
  out.add("\n{totals_table(study.before, study.after)}")
  out.add("\n{plan_table(study)}")
  add_crossings(edit out, study)
  var order = study.findings.sorted_indexes((a, b) => a.on_heap.heap_calls > b.on_heap.heap_calls)
  order.retain(site => not study.findings[site].is_ignored)
  splits_by_site = study.splits.group_by(split => Int(split.site))
  var parts = parallel.map(order.chunks(findings_per_part).list(), sites => {
    var part = ""
    for site in sites {
      add_finding(edit part, study.operation_names, study.findings[site])
      if splits_by_site.get(site) is some(splits) {
        add_splits(edit part, study.findings[site], splits)
      }
    }

    part
  })

  parts.insert(0, out)
  parts
}
