// Follows the operations that may own blocks, and forgets those that have ended.
import ./events { Mark, Run, no_operation }
import ./past { Ends }
import ./results { Line, unseen }

// A number that no such operation has looks long ended.
data Owner { ended_at: Line = 0, name: u32 = 0 }

// The operations from number `first` on. All of those before it ended before the current run.
pub type Owners {
  first: u32 = no_operation + 1,
  recent: List<Owner> = [],
  pub readonly lines_before: Size = 0,  // Those before the current run,
  pub readonly lines: Size = 0,         // and those to its end.
  pub readonly ends: ProofOnly<Ends> = proof_only(Ends {}),
}
  claim @first > no_operation and @ends.of(no_operation) == 0 and @lines_before <= @lines
  claim every operation in 0..@first { @ends.of(operation) <= @lines_before }
  claim are_as_told(@recent, @first, @ends, @lines)

spec fn are_as_told(recent: [Owner], first: u32, ends: Ends, lines: Size) -> Bool {
  (every owner in recent { owner.ended_at == unseen or owner.ended_at <= lines })
    and every operation: Int {
      if operation >= first {
        owner = recent.get(operation - first) else Owner {}
        ends.of(operation) == owner.ended_at and ends.name_of(operation) == owner.name
      }
    }
}

// Every operation so far has a number below this.
pub spec fn Owners.limit(self) -> Int { @first + @recent.size }

pub fn Owners.new() -> Owners { Owners {} }

pub inline fn Owners.is_open(self, operation: u32, line: Line) -> Bool {
  claim operation < @limit()
  claim if line >= @lines_before { result == (line < @ends.of(operation)) }

  operation >= @first and line < @recent[operation - @first].ended_at
}

pub inline fn Owners.name(self, operation: u32) -> u32 {
  claim operation < @limit() and result == @ends.name_of(operation)

  @recent[Int(operation) - @first].name
}

// An operation that was known keeps its name, and its end unless it was open and ends after `line`.
pub spec fn are_same_until(line: Int, before: Ends, after: Ends, limit: Int) -> Bool {
  every operation: Int {
    if operation < limit {
      after.name_of(operation) == before.name_of(operation)
        and (after.of(operation) == before.of(operation)
          or (before.of(operation) == unseen and after.of(operation) > line))
    }
  }
}

fn Owners.start_run(edit self, line_count: Size) {
  claim identical(@ends, old @ends) and @limit() == (old self).limit()
  claim @lines_before == old @lines and @lines == @lines_before + line_count

  ended = @recent.find_where(owner => owner.ended_at == unseen) else @recent.size
  @recent.remove_range(0, ended)
  @first += u32(ended)
  (@lines_before, @lines) = (@lines, @lines + line_count)
}

inline fn Owners.add_mark(edit self, mark: Mark) {
  claim identical(@ends, (old @ends).with_mark(mark, @lines_before))
    and @limit() >= (old self).limit()
  claim are_same_until(@lines_before, old @ends, @ends, (old self).limit())

  (at, line) = (mark.operation - @first, @lines_before + mark.line)
  if not (@lines_before < line <= @lines) { panic("a mark is on one of its run's lines") }
  if mark.is_end {
    if @recent[at].ended_at != unseen { panic("an operation ends once") }
    @recent[at].ended_at = line
  } else {
    if at < @recent.size { panic("operations begin in the order of their numbers") }
    @recent.grow_to(at, Owner {})
    @recent.push(Owner { ended_at: unseen, name: mark.name })
  }

  @ends = proof_only(@ends.with_mark(mark, @lines_before))
}

// Takes the marks of the trace's next run.
pub fn Owners.add(edit self, run: Run) {
  require run.lines_before == @lines
  claim @lines_before == run.lines_before and @lines == run.lines_before + run.line_count
  claim identical(@ends, (old @ends).after(run.marks, run.lines_before))
  claim @limit() >= (old self).limit()
  claim are_same_until(old @lines, old @ends, @ends, (old self).limit())

  @start_run(run.line_count)
  for mark in run.marks { @add_mark(mark) }
}
