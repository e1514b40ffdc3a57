// When a message is sent, and when it's sent again or moves to its standby. It's due for a retry
// just after the slowest round trip, when its sender restarts, and when a node that it was
// postponed for is back. `choose_retry` says what happens then.
part of simulation

fn Simulation.note_saved(edit self, messages: [Message]) {
  for message in messages {
    @events.push(:sent(message))
    @waitlists.add(message.id)
  }
}

// Transmits the messages that a step has saved, unless the node crashes first.
fn Simulation.send_saved(edit self, node: NodeId, messages: [Message]) {
  if messages.is_empty() or @crashes_after_saving(node) { return }
  for message in messages { @send(message.id) }
}

// Transmits a message from an outbox, and sets a timer for just after the slowest round trip.
fn Simulation.send(edit self, id: MessageId) {
  delay = @delay_between(id.sender, @network.nodes[id.sender].outbox[id.number].recipient())
  @launch(@network.transmit(id), delay)
  @retry_after(2 * delay.max + 1, id)
}

// A crash destroys a node's timers, so each records how many outages its node had had.
type RetryTimer { id: MessageId, outage_count: Size }

fn Simulation.retry_after(edit self, ticks: Int, id: MessageId) {
  outage_count = @processes[id.sender].outages.begun_count
  @agenda.after(ticks, :retry(RetryTimer { id, outage_count }))
}

fn Simulation.has_survived(self, timer: RetryTimer) -> Bool {
  timer.outage_count == @processes[timer.id.sender].outages.begun_count
}

// Acts on a message that's due to be sent again.
fn Simulation.retry(edit self, id: MessageId) {
  message = @network.nodes[id.sender].outbox.get(id.number) else return @waitlists.remove(id)
  match @choose_retry(message) {
    :send_again => {
      @events.push(:sent_again(id))
      @send(id)
    }
    :move(standby) => {
      @move(id, standby)
      @send(id)
    }
    :postpone(standby) => @waitlists.postpone(message, standby)
    :wait_for_sender => {}
    :wait_within_tick => @retry_after(0, id)
  }
}

type Retry =
  | send_again
  | move(standby: NodeId)
  | postpone(standby: NodeId?)  // until its recipient is back, or this standby is
  | wait_for_sender             // whose restart retries it
  | wait_within_tick

fn Simulation.choose_retry(self, message: Message) -> Retry {
  recipient = message.recipient()
  if not @is_down(recipient) {
    return if @is_down(message.id.sender) { :wait_for_sender } else { :send_again }
  }

  // Retries can't reach a node that's down. Pausing them lets a run end if it never comes back.
  standby = @standby_of(message) else return :postpone(none)
  if @is_down(standby) { return :postpone(standby) }
  if @is_down(message.id.sender) { return :wait_for_sender }

  // The recipient's restart may only be waiting for its turn in this tick, so let it go first.
  if @processes[recipient].outages.is_due_back(@agenda.now) { return :wait_within_tick }
  :move(standby)
}

// The node that this message may still move to, if there is one.
fn Simulation.standby_of(self, message: Message) -> NodeId? {
  standby = try message.standby()
  if @network.can_move(message.id) { standby } else { none }
}

fn Simulation.move(edit self, id: MessageId, standby: NodeId) {
  // Work only moves while its recipient is down, and its sender and its standby are up.
  proved require @is_down(@network.nodes[id.sender].outbox[id.number].recipient())
  proved require not @is_down(id.sender) and not @is_down(standby)

  @network.move(id, standby)
  @events.push(:moved(id, standby))
}
