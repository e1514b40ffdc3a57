// When a node starts a batch, and when it finishes one.
part of simulation

// Finishes the node's work if that's due, and starts on whatever is next.
fn Simulation.advance(edit self, node: NodeId) {
  if @processes[node].activity is :working(until) {
    if until > @agenda.now { return }
    @processes[node].activity = :idle
    @finish(node)
  }

  waiting = @network.nodes[node].jobs.size
  if waiting == 0 or @is_down(node) {
    // If the jobs that it was gathering are all gone, the wait starts over with the next.
    @processes[node].activity = :idle
    return
  }

  // A full batch starts at once. Any other waits until the very end of its last tick, so that it
  // takes every job which arrives in that tick.
  service = @scenario.plan.services[node]
  if waiting >= service.batch_size {
    @start_batch(node, service.batch_size)
  } else if @processes[node].activity is :idle {
    until = @agenda.after(service.batch_wait, :end_wait(node), is_at_end: true)
    @processes[node].activity = :gathering(until)
  }
}

// Starts a batch that didn't fill, so that a quiet day can't strand an order.
fn Simulation.end_wait(edit self, node: NodeId) {
  if @processes[node].activity is :gathering(until) and until <= @agenda.now {
    @start_batch(node, @network.nodes[node].jobs.size)
  }
}

fn Simulation.start_batch(edit self, node: NodeId, job_count: Size) {
  @network.start(node, job_count)
  done_at = @agenda.after(@scenario.plan.services[node].work_ticks, :wake(node))
  @processes[node].activity = :working(done_at)
}

fn Simulation.finish(edit self, node: NodeId) {
  claim if succeeds { @network.load <= @limit }
  claim if fails {
    identical(@network, old @network) and identical(@events, old @events)
  }

  count = @network.nodes[node].jobs.batch_size

  // The dice stand in for a service's own logic. Nobody learns how many messages it sends until
  // now.
  sends = @scenario.plan.services[node].sends
  outcome = @network.nodes[node].route_batch(
    @scenario.targets[node],
    @processes[node].declined,
    route => draw(edit @dice, sends[route].count),
  )

  // The messages are counted before they're made, since they might not fit in memory.
  if @network.load_after(node, outcome) > @limit { fail OverLimit { node } }

  // allow(slow-guard): checking a route costs no more than drawing its count.
  messages = @network.finish(node, outcome)
  @events.push(:finished(node, count))
  @note_saved(messages)
  @send_saved(node, messages)
}
