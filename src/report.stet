// Puts a study into words.
import printf
import unicode
import ./patterns { Pattern, Spoiler, Verdict }
import ./replay { Cost }
import ./study { Finding, Study }
import ./trace { Operation, Site, Trace, unseen }

// How many of the operations that release a site's arena are named.
const max_named_operations = 3

fn bytes(count: Int) -> Text { count.with_noun("byte") }

fn signed(number: Int) -> Text {
  (if number > 0 { "+" } else { "" }) + number.with_commas()
}

fn label(site: Site) -> Text { printf.replace_control_chars(site.label) }

fn quoted(name: Str) -> Text { "'{printf.replace_control_chars(name)}'" }

fn describe_operation(trace: Trace, operation: Operation) -> Text {
  "{quoted(trace.name_of(operation))} from line {operation.began_at}"
}

fn describe_spoiler(trace: Trace, spoiler: Spoiler) -> Text {
  block = spoiler.block
  older = "the block from line {block.allocated_at}"
  what = match spoiler.reason {
    :freed_early(newer) => "frees {older} while the one from line {newer.allocated_at} is live"
    :odd_size(usual) => "allocates {bytes(block.size)}, where the usual size is {bytes(usual)}"
    :no_operation => "allocates a block that no operation owns"
    :outlives(operation) => {
      fate = if block.freed_at == unseen {
        "never freed"
      } else {
        "live until line {block.freed_at}"
      }

      "ends {describe_operation(trace, operation)}, but {older} is {fate}"
    }
    :unfinished(operation) => {
      "allocates a block that's never freed, and {describe_operation(trace, operation)} never ends"
    }
  }

  "line {spoiler.line()} {what}"
}

fn add_rejection(edit out: Text, trace: Trace, verdict: Verdict) {
  out.add("rejected: spoiled by {verdict.spoiler_count.with_noun("block")}\n")
  for spoiler in verdict.examples { out.add("           {describe_spoiler(trace, spoiler)}\n") }
  hidden = verdict.spoiler_count - verdict.examples.size
  if hidden > 0 { out.add("           and {hidden.with_commas()} more\n") }
}

fn releasing_operations(trace: Trace, site: Site) -> Text {
  var names = Set<u32>()
  for block in site.blocks {
    if block.operation is some(number) { names.add(trace.operations[number].name) }
  }

  named =
    names.keys().first_items(max_named_operations).map(name => quoted(trace.operation_names[name]))
  others = names.size - named.size
  named.join(", ") + if others > 0 { " and {others.with_noun("other")}" } else { "" }
}

// What a programmer needs to know to set up the allocator, beside its size.
fn setup(trace: Trace, site: Site, pattern: Pattern) -> Text {
  match pattern {
    :stack => ""
    :pool => ", for blocks of {bytes(site.blocks[0].size)}"
    :arena => ", released at the end of {releasing_operations(trace, site)}"
  }
}

fn describe_gain(before: Cost, after: Cost) -> Text {
  saved = before.heap_calls - after.heap_calls
  work = if saved > 0 { "saves {saved.with_noun("heap call")}" } else { "saves nothing" }
  extra = after.peak_bytes - before.peak_bytes
  "{work}, takes {bytes(after.peak_bytes)} ({extra.with_commas()} extra)"
}

fn add_finding(edit out: Text, trace: Trace, finding: Finding) {
  site = trace.sites[finding.site]
  out.add("\n{label(site)}\n  {site.blocks.size.with_noun("block")}")
  never_freed = site.blocks.count(block => block.freed_at == unseen)
  if never_freed > 0 { out.add(" ({never_freed.with_commas()} never freed)") }
  out.add(", {finding.on_heap.heap_calls.with_noun("heap call")}")
  out.add(", peak of {bytes(finding.on_heap.peak_bytes)}\n")

  for pattern in Pattern.all {
    trial = finding.trial(pattern)
    out.add("  {pattern.name.pad_end(5)}  ")
    if trial.cost is some(cost) {
      status = if finding.proposal == pattern { "PROPOSED" } else { "fits" }
      out.add("{status}: {describe_gain(finding.on_heap, cost)}{setup(trace, site, pattern)}\n")
    } else {
      add_rejection(edit out, trace, trial.verdict)
    }
  }
}

fn totals_table(before: Cost, after: Cost) -> Text {
  rows: List<List<Text>> = [
    ["", "heap calls", "peak bytes"],
    ["as traced", before.heap_calls.with_commas(), before.peak_bytes.with_commas()],
    ["as proposed", after.heap_calls.with_commas(), after.peak_bytes.with_commas()],
    [
      "change",
      signed(after.heap_calls - before.heap_calls),
      signed(after.peak_bytes - before.peak_bytes),
    ],
  ]

  unicode.format_table(rows, [:left, :right, :right])
}

fn plan_table(trace: Trace, study: Study) -> Text {
  if study.plan.is_empty() {
    return "No site would gain from a stack, a pool or an arena.\n"
  }

  var rows: List<List<Text>> = [["proposed", "bytes", "for"]]
  for index, assignment in study.plan {
    labels = assignment.sites.map(site => label(trace.sites[site]))
    size = study.after.buffers[index].peak_bytes
    rows.push([assignment.pattern.name, size.with_commas(), labels[0]])
    for other in labels[1..] { rows.push(["", "", other]) }
  }

  unicode.format_table(rows, [:left, :right, :left])
}

pub fn write(trace: Trace, study: Study) -> Text {
  blocks = trace.sites.sum(site => site.blocks.size)
  var out = "{blocks.with_noun("block")} from {trace.sites.size.with_noun("site")}"
  out.add(", and {trace.operations.size.with_noun("operation")}\n")
  if trace.skipped_frees > 0 {
    out.add("Skipped {trace.skipped_frees.with_noun("free")} of blocks that aren't in the trace\n")
  }

  out.add("\n{totals_table(study.before, study.after.total)}")
  out.add("\n{plan_table(trace, study)}")
  for finding in study.findings.sorted_by(finding => -finding.on_heap.heap_calls) {
    add_finding(edit out, trace, finding)
  }

  out
}
