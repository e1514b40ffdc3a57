// Who each unacknowledged message is waiting for. Its sender has it at first, and retries it by a
// timer or on restarting. While nobody is up to take it, it's postponed instead, and is listed at
// each node that could. So a restart spends nothing on the messages that still can't be sent.
import ./message { Message, MessageId }
import ./shares { NodeId }

// What has to wait for a node that's down. Orders are in the same line, so that all keep their
// turn.
pub type Postponed = next_order | message(MessageId)

type Waitlist {
  to_retry: Set<Size> = Set(),  // the numbers of its own messages that aren't postponed
  postponed: Deque<Postponed> = Deque(),  // what waits for it to be back, oldest first
  with_standby: Set<MessageId> = Set(),  // the messages in `postponed` that may be listed elsewhere
}

pub type Waitlists { by_node: List<Waitlist> }

pub fn Waitlists.new(node_count: Size) -> Waitlists {
  Waitlists { by_node: List.filled_by(node_count, _ => Waitlist {}) }
}

pub fn Waitlists.add(edit self, id: MessageId) { @by_node[id.sender].to_retry.add(id.number) }

// The message has been acknowledged.
pub fn Waitlists.remove(edit self, id: MessageId) {
  _ = @by_node[id.sender].to_retry.swap_remove(id.number)
}

// The numbers of the messages that a node has to retry, oldest first.
pub fn Waitlists.to_retry(self, sender: NodeId) -> List<Size> {
  @by_node[sender].to_retry.keys().sorted()
}

// Takes a message from its sender until its recipient is back, or else the standby, if one is
// given.
pub fn Waitlists.postpone(edit self, message: Message, standby: NodeId?) {
  @remove(message.id)
  @by_node[message.recipient()].list(message)
  if standby is some(node) { @by_node[node].list(message) }
}

fn Waitlist.list(edit self, message: Message) {
  // Work with a standby may still be listed from an earlier wait, which the other node ended.
  if message.standby() is not none and not @with_standby.add(message.id) { return }
  @postponed.push_back(:message(message.id))
}

pub fn Waitlists.postpone_order(edit self, origin: NodeId) {
  @by_node[origin].postponed.push_back(:next_order)
}

// Returns the next thing that was waiting for a node. If it's a message, its sender has it again.
pub fn Waitlists.resume_next(edit self, node: NodeId) -> Postponed? {
  loop {
    next = try @by_node[node].postponed.pop_front()
    :message(id) = next else return next
    _ = @by_node[node].with_standby.swap_remove(id)

    // Work that waited for two nodes may have been resumed when the other came back.
    if @by_node[id.sender].to_retry.add(id.number) { return next }
  }
}
