// What a crash destroys, and how a node carries on when it restarts.
part of simulation

// Takes the chance of a crash at the worst moment, when the node has saved a step and nobody else
// has heard of it.
fn Simulation.crashes_after_saving(edit self, node: NodeId) -> Bool {
  conditions = @scenario.plan.network
  if not happens(edit @dice, conditions.crash_percent) { return false }
  down_for = draw(edit @dice, conditions.downtime)
  @crash(node, down_for)
  @agenda.after(down_for, :restart(node))
  true
}

// The node's timers and its work in progress are lost.
fn Simulation.crash(edit self, node: NodeId, down_for: Size?) {
  if not @is_down(node) { @events.push(:crashed(node)) }
  @processes[node].activity = :idle
  @processes[node].outages.begin(@agenda.now, down_for)
}

// The node carries on from what it saved. It can't know which of its messages got through, so it
// sends all that aren't acknowledged, and it begins its unfinished jobs again, but for what's
// cancelled.
fn Simulation.restart(edit self, node: NodeId) {
  @processes[node].outages.end_one()
  if @is_down(node) { return }

  @events.push(:restarted(node))
  @network.interrupt(node)
  unacknowledged = @waitlists.to_retry(node)

  // It cancels first, so that the work that it sends again brings word of that.
  messages = @cancel_and_drop(node, @take_due_cancels(node))
  for number in unacknowledged { @retry(MessageId { sender: node, number }) }
  @send_saved(node, messages)
  @agenda.after(0, :catch_up(node))
  @advance(node)
}

// Does what was waiting for the node. If it crashes again, the rest stays where it is.
fn Simulation.catch_up(edit self, node: NodeId) {
  while not @is_down(node) {
    match @waitlists.resume_next(node) else return {
      :next_order => @place_next(node)
      :message(id) => @retry(id)
    }
  }
}
