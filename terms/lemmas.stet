// The steps that some proofs need. Nothing here has to be read to understand a claim.

part of polite

// An item that's as good as the front item of each due host is as good as all of their items.
proof fn best_front_is_best<Item: Owned>(frontier: Frontier<Item>, host: Size, now: MonotonicTime) {
  require frontier.backlog(host).size > 0
  require every other in 0..frontier.backlogs.size {
    if frontier.due_at(other) is some(due) and due <= now {
      frontier.backlog(host)[0].rank <= frontier.backlog(other)[0].rank
    }
  }

  claim frontier.is_best(host, now)
}

// With no visit open, no machine is full, so any item that's waiting is due at some time.
proof fn nothing_waits_when_idle<Item: Owned>(frontier: Frontier<Item>) {
  claim if frontier.has_nothing_due() and not frontier.has_open_visit() { frontier.size == 0 }

  if frontier.has_nothing_due() and not frontier.has_open_visit() {
    prove every machine in frontier.ledger.machines { machine.open_visits == 0 }
  }
}

// A host that goes down gives up no item but the one handed back and those that were waiting.
proof fn stranded_items_were_waiting<Item: Owned>(
  after: Frontier<Item>,
  before: Frontier<Item>,
  id: Size,
  entry: Entry<Item>,
  reason: GiveUpReason,
  stranded: [Entry<Item>],
) {
  claim if after.has_given_up_with_backlog(before, id, entry, reason, stranded) {
    after.given_up_came_from_backlog(before, id, apart_from: entry.item)
  }
}

// A host's items can be counted by its id even in an earlier frontier that hadn't heard its name,
// since no other host had that id.
internal proof fn id_finds_earlier_items<Item: Owned>(
  after: Frontier<Item>,
  before: Frontier<Item>,
  host: Str,
  item: Item,
) {
  require after.keeps_names_of(before)

  claim if after.host_names.position(canonical(host)) is some(id) {
    before.has_waiting(host, item) == (before.waiting_count(id, item) > 0)
  }
}
