// The lemmas that the matcher's proofs use.
part of matcher

proof fn begin_keeps_them_open(
  open: [Open],
  owner: u32,
  indexes: [Int],
  may_own: [Bool],
  operation: u32,
  is_owner: Bool,
) {
  require are_open(open, owner, indexes, may_own), operation == may_own.size + 1
  claim are_open(
    open + [Open { operation, outer_owner: owner }],
    if is_owner { operation } else { owner },
    indexes + [may_own.size],
    may_own + [is_owner],
  )
}

proof fn end_keeps_them_open(open: [Open], owner: u32, indexes: [Int], may_own: [Bool]) {
  require are_open(open, owner, indexes, may_own), not open.is_empty()

  spec depth = open.size - 1
  claim indexes.size == open.size and indexes[depth] + 1 == open[depth].operation
  claim may_own.get(indexes[depth]) == (owner == open[depth].operation)
  claim are_open(
    open[..depth],
    if owner == open[depth].operation { open[depth].outer_owner } else { owner },
    indexes[..depth],
    may_own,
  )
}

// These are the events that `match_usual` has made for the batch's rows from `from` on.
proof fn usual_rows_keep_it_true(
  matcher: Matcher,
  batch: Batch,
  from: Size,
  events: [Event],
  lines_before: Size,
) {
  spec statements = batch.statements(matcher.batch_sites, matcher.batch_names)
  spec (before, after) =
    (matcher.ledger, matcher.ledger.after(statements[from..from + events.size]))
  spec held = after_events(matcher.live.held, batch.addresses[from..], events, lines_before)

  require matcher.is_reading(batch), from + events.size <= batch.line_count
  require held is not none and after.total_bytes <= max_total_bytes
  require every done, event in events {
    is_of_row(event, batch, from + done, matcher.sites.by_scanner[batch.scanner])
      and lines_before + event.line == before.lines + 1 + done
      and event.owner == matcher.owner
  }

  decreases events.size

  claim held is some(now_held)
    and matcher.story.with_events(events, lines_before).is_true_to(after, now_held)
  claim identical(after, Ledger {
    ..before,
    lines: after.lines,
    total_bytes: after.total_bytes,
    accounts: after.accounts,
    live: after.live,
  })

  if events.last() is some(event) {
    done = events.size - 1
    usual_rows_keep_it_true(matcher, batch, from, events[..done], lines_before)
    story = matcher.story.with_events(events[..done], lines_before)
    ledger = before.after(statements[from..from + done]).at_next_line()
    prove story.with_event(event, lines_before) == matcher.story.with_events(events, lines_before)
    if after_events(matcher.live.held, batch.addresses[from..], events[..done], lines_before)
        is some(was_held) {
      if statements[from + done] is :alloc(asked) {
        prove before.site_labels.find(asked.site) == event.site
        alloc_keeps_it_true(story, ledger, was_held, asked, event, lines_before)
      } else {
        free_keeps_it_true(
          story,
          ledger,
          was_held,
          batch.addresses[from + done],
          event,
          lines_before,
        )
      }
    }
  }
}
