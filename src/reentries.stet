// Finds the operations that began while one of their name was open. A trace can't tell recursion
// from requests that run side by side, and an arena is only safe for the first.
import ./results { Line, Operation, Reentries }
import ./rules { reentry_lines, warns_of_reentries }

// The operations are in the order that they began.
pub fn find(operations: [Operation], names: [Text], owner_name: Text?) -> Reentries? {
  claim warns_of_reentries(result, reentry_lines(operations, names, owner_name))

  // For each name, the latest end of its operations so far.
  var open_until = List<Line>.filled(names.size, 0)
  var found: Reentries? = none
  for at, operation in operations {
    invariant every name, until in open_until {
      (every other in operations[..at] { other.name != name or other.ended_at <= until })
        and (until == 0
          or any other in operations[..at] { other.name == name and other.ended_at == until })
    }

    Operation { name, began_at, ended_at } = operation
    if began_at < open_until[name] and (owner_name is none or owner_name == names[name]) {
      found = Reentries {
        count: (found?.count else 0) + 1,
        first_at: found?.first_at else began_at,
      }
    }

    open_until[name] = max(open_until[name], ended_at)
  }

  found
}
