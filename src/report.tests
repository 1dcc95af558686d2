// Reads reports as a user would, and looks up each line that they cite in the trace.
import random
import ./helpers { any_lines, any_mid_run_lines, any_prefixes }
import ./results { Settings }
import ./study { Pace }
import ./test_driver

fn study_of(text: Str, settings: Settings = Settings {}) -> Results {
  test_driver.of_text(text, settings, [], Pace {})
}

fn report_on(text: Str, settings: Settings = Settings {}) -> Text {
  write(study_of(text, settings)).join("")
}

fn address_in(word: Str) -> u64 {
  address = if word.strip_prefix("0x") is some(digits) {
    digits.parse_digits_u64(16)
  } else {
    word.to_u64()
  }

  address else 0
}

// The words of each line of a trace.
type Lines { words: List<List<Text>> }

fn Lines.of(trace: [Text]) -> Lines {
  Lines { words: trace.map(line => line.words().map(word => copy word)) }
}

fn Lines.at(self, line: Int) -> [Text] { @words[line - 1] }

// The address, the size and the site that a line allocates.
fn Lines.request(self, line: Int) -> [Text] {
  expect @at(line)[0] is "alloc" | "realloc"
  @at(line).last_items(3)
}

// The line that frees the block from this one.
fn Lines.free_of(self, line: Int) -> Int? {
  address = address_in(@request(line)[0])
  later = try @words[line..].find_where(words => {
    words.size > 1 and words[0] is "free" | "realloc" and address_in(words[1]) == address
  })

  line + 1 + later
}

// The lines where the operations that are open after this one began.
fn Lines.open_after(self, line: Int) -> List<Int> {
  var open = List<Int>()
  for at, words in @words[..line] {
    if words.first() == "begin" { open.push(at + 1) }
    if words.first() == "end" { _ = open.pop() }
  }

  open
}

// Checks one spoiler of a site, and returns which kind it is.
fn Lines.check(self, site: Str, spoiler: Str) -> Text {
  numbers = spoiler.words().filter_map(word => word.replace(",", "").to_int())
  if spoiler.contains(" frees the block") {
    [line, older, newer] = numbers else panic("it names three lines")
    expect @request(older)[2] == site and @request(newer)[2] == site and older < newer < line
    expect @free_of(older) == line and (@free_of(newer) else line + 1) > line
    return "freed early"
  }

  if spoiler.contains(" ends '") {
    [line, began, block, ..] = numbers else panic("it names three lines")
    expect @request(block)[2] == site and @open_after(block).last() == began
    expect @at(line)[0] == "end" and @open_after(line - 1).last() == began
    expect @free_of(block) == numbers.get(3) and (@free_of(block) else line + 1) > line
    return "outlives"
  }

  line = numbers[0]
  expect @request(line)[2] == site
  if spoiler.contains("the usual size") {
    expect @request(line)[1] == "{numbers[1]}" and numbers[1] != numbers[2]
    expect @words.any(words => words.last() == site and words[words.size - 2] == "{numbers[2]}")
    return "odd size"
  }

  if spoiler.contains("no operation owns") {
    expect @open_after(line).is_empty()
    return "no operation"
  }

  expect spoiler.ends_with("never ends") and @free_of(line) is none
  expect @open_after(line).last() == numbers[1] and @open_after(@words.size).has(numbers[1])
  "unfinished"
}

// Returns the kinds of spoiler that the report of a generated trace has.
fn check_report(seed: u64) -> Set<Text> {
  var rng = random.new(seed)
  trace = any_lines(edit rng, 120)
  lines = Lines.of(trace)
  found = study_of(trace.join("\n"))
  parts = write(found)
  for proposal in found.plan {
    label = found.findings[proposal.sites[0]].label
    expect parts[0].lines()
      .any(row => row.starts_with(proposal.pattern.name) and row.ends_with(" {label}"))
  }

  var kinds = Set<Text>()
  sections = parts[1..].join("")
    .split_text("\n\n")
    .filter(section => not section.is_empty())
    .map(section => copy section)
  expect sections.size == found.findings.size
  for section in sections {
    rows = section.trim().lines().map(row => row.trim())
    finding =
      found.findings.first_where(one => one.label == rows[0]) else panic("a section is a site's")
    proposed = rows.filter(row => row.contains("PROPOSED")).map(row => row.cut(' ').0)
    expect proposed.first() == finding.proposal?.name and proposed.size <= 1
    for at, row in rows {
      if row.contains("rejected") { expect rows[at + 1].starts_with("line ") }
      if row.starts_with("line ") { kinds.add(lines.check(rows[0], row)) }
    }
  }

  kinds
}

test "what a report says of a line is true of that line of the trace" (seed: u64) {
  _ = check_report(seed)
}

test "the reports on generated traces have every kind of spoiler" {
  var kinds = Set<Text>()
  for seed in 0..60 { kinds.add_all(check_report(u64(seed))) }
  expect kinds.size == 5
}

// Each site's allocator, going by the report's plan: the row where it begins, and its kind. A
// split's goes by its site and its size.
fn allocators_in(report: Str) -> Map<Text, (Int, Text)> {
  var allocators = Map<Text, (Int, Text)>(), current: (Int, Text) = (0, "")
  plan = report.cut_text("\n\nproposed ").1 else return allocators
  for at, row in plan.cut_text("\n\n").0.lines()[1..] {
    words = row.words().list()
    if words is [_, _, site, "blocks", "of", size, unit] {
      allocators["{site}{size.replace(",", "")}"] = (at, "pool for {size} {unit}")
      continue
    }

    if words.size > 1 { current = (at, words[0]) }
    allocators[words[words.size - 1]] = current
  }

  allocators
}

fn allocator_for(request: [Text], allocators: Map<Text, (Int, Text)>) -> (Int, Text) {
  [_, size, site] = request else panic("a request has three words")
  allocators.get("{site},{size}") else allocators.get(site) else (-1, "heap")
}

test "the warnings are just the trace's reallocs that cross between the plan's allocators" (
  seed: u64,
) {
  var rng = random.new(seed)
  is_mid_run = each(false, true)
  trace = if is_mid_run { any_mid_run_lines(edit rng, 400) } else { any_lines(edit rng, 400) }
  lines = Lines.of(trace)
  settings = Settings {
    skips_unknown_frees: is_mid_run,
    max_splits: if each(false, true) { 1 + rng.below(20) } else { none },
    ignored_prefixes: if each(false, true) { any_prefixes(edit rng) } else { [] },
  }

  report = report_on(trace.join("\n"), settings)
  allocators = allocators_in(report)

  var crossing = List<(Int, Text)>(), allocated_at = Map<Int, Int>()  // By the line of the free.
  for line in 1..=trace.size {
    if lines.at(line).first() is not some("alloc" | "realloc") { continue }
    if lines.free_of(line) is some(end) { allocated_at[end] = line }
    if lines.at(line)[0] != "realloc" or address_in(lines.at(line)[1]) == 0 { continue }
    target = allocator_for(lines.request(line), allocators)
    to = "{lines.request(line)[2]} ({target.1})"
    if allocated_at.get(line) is some(start) {
      source = allocator_for(lines.request(start), allocators)
      if source != target {
        crossing.push((line, "{lines.request(start)[2]} ({source.1}) to {to}"))
      }
    } else if target.1 != "heap" {
      crossing.push((line, "from before the trace to {to}"))
    }
  }

  expected = crossing.group_by(((_, sites)) => sites).map((sites, reallocs) => {
    "  {sites}: {reallocs.size.with_noun("block")}, first at line {reallocs[0].0}"
  })

  listed = report.cut_text("a copy and a free:\n").1.map(rest => rest.cut_text("\n\n").0)
  expect (listed is none) == expected.is_empty() and (listed else "") == expected.join("\n")
}

test "the report counts just the operations that begin while one of their name is open" (
  seed: u64,
) {
  var rng = random.new(seed)
  trace = any_lines(edit rng, 400)
  lines = Lines.of(trace)
  settings = Settings { owner_name: if each(false, true) { "op0" } else { none } }

  var inner = List<Int>()
  for line in 1..=trace.size {
    ["begin", name] = lines.at(line) else continue
    if settings.owner_name is some(owner) and owner != name { continue }
    if lines.open_after(line - 1).any(outer => lines.at(outer)[1] == name) { inner.push(line) }
  }

  expected = inner.first_items(1).map(first => {
    "Found {inner.size.with_noun("operation")} inside another of the same name, first at line "
      + "{first}: use no arena unless they really nest"
  })

  report = report_on(trace.join("\n"), settings)
  expect report.lines().filter(row => row.starts_with("Found ")).join("") == expected.join("")
}

// The report on a text, or its refusal.
fn answer_to(text: Str) -> Text {
  report_on(text) catch e { e.message() }
}

test "wherever a trace is cut, the answer is that of its whole lines, or says which may be cut off" (
  seed: u64,
) {
  var rng = random.new(seed)
  var trace = any_lines(edit rng, rng.below(40))
  line = trace.pop() else return
  whole = trace.map(one => "{one}\n").join("")
  for size in 0..=line.size {
    answer = answer_to(whole + line[..size])
    if line[..size].is_blank() or line[..size].trim().starts_with("#") {
      expect answer == answer_to(whole) and not answer.contains("cut off")
    } else {
      hint = "has no line feed, so it may be cut off"
      expect answer.contains("\nLine {trace.size + 1} {hint}")
        or (answer.starts_with("line {trace.size + 1}: ") and answer.contains(hint))
    }
  }
}
