// When a message is sent, sent again or moved to a standby.
part of simulation

fn Simulation.note_saved(edit self, messages: [Message]) {
  for message in messages {
    @events.push(:sent(message))
    @waitlists.add(message.id)
  }
}

// Transmits the messages that a step has saved, unless the node crashes first.
fn Simulation.send_saved(edit self, node: NodeId, messages: [Message]) {
  if messages.is_empty() or @crashes_after_saving(node) { return }
  for message in messages { @send(message.id) }
}

// Transmits a message from an outbox, and sets a timer for just after the slowest round trip.
fn Simulation.send(edit self, id: MessageId) {
  delay = @delay_between(id.sender, @network.nodes[id.sender].outbox[id.number].recipient())
  @launch(@network.transmit(id), delay)
  @agenda.after(2 * delay.max + 1, :retry(id, @processes[id.sender].crash_count))
}

// Sends a message again if it's still unacknowledged, to its standby if its recipient is down. Or
// else leaves it to wait for an end that's down.
fn Simulation.retry(edit self, id: MessageId) {
  message = @network.nodes[id.sender].outbox.get(id.number) else return @waitlists.remove(id)
  recipient = message.recipient()
  standby = if @is_down(recipient) { @standby_of(message) } else { none }

  // Retries can't reach a node that's down. Pausing them lets a run end if it never comes back.
  if @is_down(standby else recipient) {
    has_standby = message.standby() is not none
    @waitlists.postpone(id, recipient, has_standby)
    if standby is some(node) { @waitlists.postpone(id, node, has_standby) }
    return
  }

  if @is_down(id.sender) { return }
  if standby is some(node) {
    // The recipient's restart may only be waiting for its turn in this tick, so let it go first.
    if @processes[recipient].back_at == @agenda.now {
      @agenda.after(0, :retry(id, @processes[id.sender].crash_count))
      return
    }

    @move(id, node)
  } else {
    @events.push(:sent_again(id))
  }

  @send(id)
}

// The node that this message may still move to, if there is one.
fn Simulation.standby_of(self, message: Message) -> NodeId? {
  standby = try message.standby()
  if @network.can_move(message.id) { standby } else { none }
}

fn Simulation.move(edit self, id: MessageId, standby: NodeId) {
  // Work only moves while its recipient is down, and its sender and its standby are up.
  proved require @is_down(@network.nodes[id.sender].outbox[id.number].recipient())
  proved require not @is_down(id.sender) and not @is_down(standby)

  @network.move(id, standby)
  @events.push(:moved(id, standby))
}
