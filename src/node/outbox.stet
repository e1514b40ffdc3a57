// The messages that a node has sent, which it keeps until they're acknowledged.
part of node

// Numbers these messages, and puts them in the outbox.
fn Node.post(edit self, take bodies: List<Body>) -> List<Message> {
  proved require every body in bodies {
    if body is :credit_return(_, amount, _) { amount.grains() > 0 }
  }

  claim has_posted(old self, self, result) and result.size == (old bodies).size
  claim every at, sent in result { identical(sent.body, (old bodies)[at]) }
  claim every order: OrderId {
    result.sum(sent => sent.body.grains(order)) == (old bodies).sum(body => body.grains(order))
  }

  claim identical(self, Node { ..old self, outbox: @outbox, sent_count: @sent_count })

  var messages = List<Message>()
  for at, body in take bodies {
    invariant messages.size == at and @sent_count == old @sent_count + at

    // Each body so far has become a message, under the next number.
    invariant every i, sent in messages {
      sent.id.sender == @id
        and sent.id.number == old @sent_count + i
        and identical(sent.body, (old bodies)[i])
    }

    // The outbox has gained those messages, and is otherwise as it was.
    invariant every number: Size {
      if old @sent_count <= number < @sent_count {
        @outbox.has(number) and identical(@outbox[number], messages[number - old @sent_count])
      } else {
        identical(@outbox.get(number), (old @outbox).get(number))
      }
    }

    message = Message { id: MessageId { sender: @id, number: @sent_count }, body }
    @outbox[@sent_count] = message
    @sent_count += 1
    messages.push(message)
  }

  messages
}

// The outbox has gained these messages, under the next numbers, and is otherwise as it was.
pub spec fn has_posted(before: Node, after: Node, messages: [Message]) -> Bool {
  after.sent_count == before.sent_count + messages.size
    and (every at, sent in messages {
      sent.id.sender == before.id and sent.id.number == before.sent_count + at
    })
    and every number: Size {
      if before.sent_count <= number < after.sent_count {
        after.outbox.has(number)
          and identical(after.outbox[number], messages[number - before.sent_count])
      } else {
        identical(after.outbox.get(number), before.outbox.get(number))
      }
    }
}

// Gives a piece of work in the outbox another recipient. It keeps its number and its job.
pub fn Node.readdress(edit self, number: Size, to: NodeId) {
  require @outbox.has(number)
  claim has_readdressed(old self, self, number, to)

  :work(_, job, standby) = @outbox[number].body else panic("only work moves")
  @outbox[number].body = :work(to, job, standby)
}

// This work has the same shares and the same place in its chain, but another recipient. The node is
// otherwise as it was.
pub spec fn has_readdressed(before: Node, after: Node, number: Size, to: NodeId) -> Bool {
  before.outbox.get(number) is some(was)
    and after.outbox.get(number) is some(now)
    and now.id == was.id
    and was.body is :work(_, job, standby)
    and identical(now.body, :work(to, job, standby))
    and identical(after, Node { ..before, outbox: after.outbox })
    and every other: Size {
      other == number or identical(after.outbox.get(other), before.outbox.get(other))
    }
}

// The recipient has saved this message, so it needn't be sent again.
pub fn Node.acknowledge(edit self, number: Size) {
  claim not @outbox.has(number)
  claim every other: Size {
    other == number or identical(@outbox.get(other), (old @outbox).get(other))
  }

  claim identical(self, Node { ..old self, outbox: @outbox })

  _ = @outbox.swap_remove(number)
}
