// The terms that describe a frontier's state. The other files in this folder build on them, and
// none of the folder is compiled.

part of polite

// --- What a frontier holds ---

// Here and below, a host that hasn't been added yet counts as one with no items.
spec fn Frontier.backlog(self, host: Int) -> [Entry<Item>] {
  if @backlogs.get(host) is some(backlog) { backlog.items() } else { [] }
}

spec fn Frontier.waiting_count(self, host: Int, item: Item) -> Int {
  @backlog(host).count(entry => identical(entry.item, item))
}

spec fn Frontier.last_attempt(self, host: Int) -> Attempt {
  @backlogs.get(host)?.last_attempt else Attempt { priority: 0, try_number: 0 }
}

// Whether every other host has the same items in both frontiers.
internal spec fn Frontier.has_backlogs_of(self, other: Frontier<Item>, apart_from: Int?) -> Bool {
  every host: Size {
    apart_from == host or identical(@backlog(host), other.backlog(host))
  }
}

// The number of items that are waiting, being visited, or given up and not yet collected.
internal spec fn Frontier.held(self) -> Int { @size + @ledger.open_visits + @given_up.size }

// --- Tickets ---

// Whether the host that a ticket names has a visit open, with the ticket's number and start.
internal spec fn Frontier.is_open(self, ticket: Ticket) -> Bool {
  ticket.id.host < @host_names.size
    and @host_names.key_at(ticket.id.host) == ticket.host_name
    and @ledger.hosts.get(ticket.id.host) is some(host)
    and host.activity is :visiting(visit)
    and visit.serial == ticket.id.serial
    and visit.started == ticket.id.started
}

// Whether a ticket's number has been given out, and isn't that of its host's open visit.
internal spec fn Frontier.is_spent(self, ticket: Ticket) -> Bool {
  ticket.id.serial < @ledger.next_serial
    and not (@ledger.host(ticket.id.host).activity is :visiting(visit)
      and visit.serial == ticket.id.serial)
}

// --- The invariants, in the order that `Frontier` claims them ---

// Whether each host and machine has the same id in every part.
spec fn Frontier.has_matching_ids(self) -> Bool {
  @host_names.size == @backlogs.size
    and @ledger.hosts.size == @backlogs.size
    and @schedule.lanes.size == @ledger.machines.size
    and every _, id in @machine_ids { ledger.unknown_machine < id < @ledger.machines.size }
}

spec fn Frontier.has_exact_size(self) -> Bool {
  @size == @backlogs.sum(backlog => backlog.items().size)
}

// Whether each waiting item has a try left and a host that's up, and each open visit is a try.
spec fn Frontier.has_only_live_items(self) -> Bool {
  every host, backlog in @backlogs {
    backlog.is_within_tries(@ledger.policy.max_tries)
      and (backlog.last_attempt.try_number > 0 or @ledger.host(host).activity is not :visiting(_))
      and (backlog.items().size == 0 or not @ledger.host(host).is_down)
  }
}

// Whether each lane opens when the ledger says that its machine is ready.
spec fn Frontier.has_current_lanes(self) -> Bool {
  every machine in 0..@ledger.machines.size {
    @schedule.opens_at(machine) == @ledger.machine_ready_at(machine)
  }
}

// Whether the schedule holds each host's best item, in its machine's lane and no other.
spec fn Frontier.has_current_offers(self) -> Bool {
  every machine: Size {
    every host: Size {
      @schedule.offer(machine, host) == @expected_offer(machine, host)
    }
  }
}

spec fn Frontier.expected_offer(self, machine: Size, host: Size) -> Offer? {
  if (try @ledger.hosts.get(host)).machine != machine { return none }
  best = try (try @backlogs.get(host)).items().first()
  Offer { rank: best.rank, ready_at: try @ledger.host_ready_at(host) }
}

// Whether each host and machine that had a name still goes by it, and each new name is a new
// machine.
spec fn Frontier.keeps_names_of(self, before: Frontier<Item>) -> Bool {
  @host_names.size >= before.host_names.size
    and (every id in 0..before.host_names.size {
      @host_names.key_at(id) == before.host_names.key_at(id)
    })
    and (every name, id in before.machine_ids { @machine_ids.get(name) == id })
    and every name, id in @machine_ids {
      before.machine_ids.has(name) or id >= before.ledger.machines.size
    }
}
