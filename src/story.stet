// All the events and marks that the matcher has made, and what it takes for them to be true to a
// ledger.
import ./events { Event, Mark, Run, of_site }
import ./ledger { Asked, Ledger, owner_among, owner_may_own }
import ./live { after_event }
import ./past { Ends, Past, operation_index }
import ./slots { Held }
import ./syntax { Address }

// These have the `lines_before` of their runs.
pub data DatedEvent { event: Event, lines_before: Size }
pub data DatedMark { mark: Mark, lines_before: Size }

pub spec data Story { events: List<DatedEvent> = [], marks: List<DatedMark> = [] }

pub spec fn Story.with_event(self, event: Event, lines_before: Size) -> Story {
  Story { ..self, events: @events + [DatedEvent { event, lines_before }] }
}

pub spec fn Story.with_mark(self, mark: Mark, lines_before: Size) -> Story {
  Story { ..self, marks: @marks + [DatedMark { mark, lines_before }] }
}

pub spec fn Story.with_events(self, events: [Event], lines_before: Size) -> Story {
  Story { ..self, events: @events + events.map(event => DatedEvent { event, lines_before }) }
}

pub spec fn Story.with_run(self, run: Run) -> Story {
  Story {
    ..@with_events(run.events.first_items(run.count), run.lines_before),
    marks: @marks + run.marks.map(mark => DatedMark { mark, lines_before: run.lines_before }),
  }
}

pub spec fn past_in(events: [DatedEvent], site: Int) -> Past {
  last = events.last() else return Past.new()
  before = past_in(events[..events.size - 1], site)
  if last.event.site == site { before.with_event(last.event, last.lines_before) } else { before }
}

pub spec fn ends_in(marks: [DatedMark]) -> Ends {
  last = marks.last() else return Ends {}
  ends_in(marks[..marks.size - 1]).with_mark(last.mark, last.lines_before)
}

// The events describe the ledger's blocks, and those that are live are the ones that are held.
pub spec fn has_blocks_of(events: [DatedEvent], held: Held, ledger: Ledger) -> Bool {
  opaque
  ledger.accounts.size == ledger.site_labels.size
    and (every site: u32 {
      account = ledger.account(site)
      past_in(events, site).blocks == account.blocks
        and account.addresses.size == account.blocks.size
    })
    and every address: Address {
      if held.get(address) is some(slot) {
        index = ledger.account(slot.site).latest_at(address)
        ledger.live.get(address) == slot.site
          and ledger.size_at(address) == slot.signed_size
          and index is not none
          and index == past_in(events, slot.site).index_of(slot.block)
      } else {
        not ledger.live.has(address)
      }
    }
}

// The marks give the end and the name of each operation that may own blocks, and no other has any.
pub spec fn has_ends_of(marks: [DatedMark], ledger: Ledger) -> Bool {
  opaque
  ledger.may_own.size == ledger.operations.size
    and (every index, operation in ledger.operations {
      not ledger.may_own[index]
        or (ends_in(marks).of(index + 1) == operation.ended_at
          and ends_in(marks).name_of(index + 1) == operation.name)
    })
    and every account in ledger.accounts {
      every block in account.blocks {
        if block.operation is some(index) { ledger.may_own.get(index) == true }
      }
    }
}

pub spec fn Story.is_true_to(self, ledger: Ledger, held: Held) -> Bool {
  has_blocks_of(@events, held, ledger) and has_ends_of(@marks, ledger)
}

pub proof fn alloc_keeps_it_true(
  story: Story,
  ledger: Ledger,
  held: Held,
  asked: Asked,
  event: Event,
  lines_before: Size,
) {
  spec after = ledger.with_alloc(asked)

  require story.is_true_to(ledger, held)
  require event.signed_size == asked.size and lines_before + event.line == ledger.lines
  require after.site_labels.find(asked.site) == event.site
  require operation_index(event.owner) == owner_among(ledger.open, ledger.may_own)

  claim held.has(asked.address) == ledger.live.has(asked.address)
  claim if after_event(held, asked.address, event, lines_before) is some(now_held) {
    story.with_event(event, lines_before).is_true_to(after, now_held)
  }

  owner_may_own(ledger.open, ledger.may_own)
}

pub proof fn free_keeps_it_true(
  story: Story,
  ledger: Ledger,
  held: Held,
  address: Address,
  event: Event,
  lines_before: Size,
) {
  spec after = ledger.with_free(address)

  require story.is_true_to(ledger, held) and address != syntax.null
  require event.signed_size < 0 and lines_before + event.line == ledger.lines

  claim if after_event(held, address, event, lines_before) is some(now_held) {
    story.with_event(event, lines_before).is_true_to(after, now_held)
      and after.is_sound == ledger.is_sound
  }
}

proof fn events_follow_on(story: Story, events: [Event], lines_before: Size, site: u32) {
  decreases events.size
  claim past_in(story.with_events(events, lines_before).events, site)
    == past_in(story.events, site).after(of_site(events, site), lines_before)

  if not events.is_empty() {
    events_follow_on(story, events[..events.size - 1], lines_before, site)
  }
}

proof fn marks_follow_on(earlier: [DatedMark], marks: [Mark], lines_before: Size) {
  decreases marks.size
  claim identical(
    ends_in(earlier + marks.map(mark => DatedMark { mark, lines_before })),
    ends_in(earlier).after(marks, lines_before),
  )

  if not marks.is_empty() {
    marks_follow_on(earlier, marks[..marks.size - 1], lines_before)
  }
}

// The story can be followed a run at a time, and a site at a time.
pub proof fn run_follows_on(story: Story, run: Run) {
  spec after = story.with_run(run)
  claim identical(ends_in(after.marks), ends_in(story.marks).after(run.marks, run.lines_before))
  claim every site: u32 {
    past_in(after.events, site)
      == past_in(story.events, site).after(run.events_of(site), run.lines_before)
  } by {
    events_follow_on(story, run.events.first_items(run.count), run.lines_before, site)
  }

  marks_follow_on(story.marks, run.marks, run.lines_before)
}
