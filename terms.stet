// The terms in which the frontier's claims are written. None of this is compiled.

part of polite

// The frontier's parts agree. This is true of a new one, and every method keeps it so.
spec fn Frontier.is_valid(self) -> Bool {
  @has_matching_ids() and @has_sound_backlogs() and @has_current_lanes() and @has_current_offers()
}

spec fn Frontier.has_matching_ids(self) -> Bool {
  @host_names.size == @backlogs.size
    and @ledger.hosts.size == @backlogs.size
    and @schedule.lanes.size == @ledger.machines.size
    and every _, id in @machine_ids { ledger.unknown_machine < id < @ledger.machines.size }
}

spec fn Frontier.has_sound_backlogs(self) -> Bool {
  @size == @backlogs.sum(backlog => backlog.size)
    and every backlog in @backlogs { is_heap(backlog.items(), goes_before) }
}

spec fn Frontier.has_current_lanes(self) -> Bool {
  every machine in 0..@ledger.machines.size {
    @schedule.opens_at(machine) == @ledger.machine_ready_at(machine)
  }
}

spec fn Frontier.has_current_offers(self) -> Bool {
  every machine: Size {
    every host: Size {
      @schedule.offer(machine, host) == @expected_offer(machine, host)
    }
  }
}

spec fn Frontier.expected_offer(self, machine: Size, host: Size) -> Offer? {
  if (try @ledger.hosts.get(host)).machine != machine { return none }
  best = try (try @backlogs.get(host)).items().first()
  Offer { rank: best.rank, ready_at: try @ledger.host_ready_at(host) }
}
