part of queue

proof fn jobs_hold_credit(slots: [Slot]) {
  claim if job_count(slots) > 0 {
    any order: OrderId { total_grains(slots, order) > 0 }
  }

  if slots.find_where(slot => slot is not none) is some(at) and slots[at] is some(job) {
    prove total_grains(slots, job.first_order()) > 0
  }
}

proof fn holds_none(slots: Deque<Slot>, from: Size, to: Size, order: OrderId) {
  require from <= to <= slots.size
  claim if every at in from..to { grains_in(slots[at], order) == 0 } {
    total_grains(slots.items()[from..to], order) == 0
  }

  some_slots = slots.items()[from..to]
  prove every i in 0..some_slots.size { identical(some_slots[i], slots[from + i]) }
}
