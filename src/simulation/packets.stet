// What becomes of a packet on the wire.
part of simulation

fn Simulation.delay_between(self, from: NodeId, to: NodeId) -> Range {
  plan = @scenario.plan
  is_local = plan.services[from].region == plan.services[to].region
  if is_local { plan.network.local_delay } else { plan.network.remote_delay }
}

// Decides what becomes of a packet that has just been put on the wire.
fn Simulation.launch(edit self, ticket: Ticket, delay: Range) {
  conditions = @scenario.plan.network
  if happens(edit @dice, conditions.loss_percent) { return @lose(ticket) }

  travel_ticks = draw(edit @dice, delay)
  @agenda.after(travel_ticks, :arrive(ticket))
  if happens(edit @dice, conditions.repeat_percent) {
    @agenda.after(travel_ticks + draw(edit @dice, delay), :arrive(@network.repeat(ticket)))
  }
}

fn Simulation.lose(edit self, ticket: Ticket) {
  packet = @network.lose(ticket) else panic("the packet is on the wire")
  @events.push(:lost(packet))
}

fn Simulation.arrive(edit self, ticket: Ticket) {
  match copy @network.wire[ticket] {
    :message(message, _) if @is_down(message.recipient()) => @lose(ticket)
    :message(message, _) if @network.is_withdrawn(message) => @lose(ticket)
    :message(message, _) => @receive(ticket, message)
    :acknowledgment(id) if @is_down(id.sender) => @lose(ticket)
    :acknowledgment(_) => _ = @network.deliver(ticket)
  }
}

fn Simulation.receive(edit self, ticket: Ticket, message: Message) {
  node = message.recipient()
  delay = @delay_between(node, message.id.sender)
  match @network.deliver(ticket) {
    :accepted(reply) => {
      @events.push(:accepted(node, message.id))
      @note_ending(message)
      messages = match message.body {
        :credit_return(order, _, :declined) => @cancel_and_drop(node, [order])
        else => @cancel_and_drop(node, [])
      }

      if @crashes_after_saving(node) { return @lose(reply) }
      @launch(reply, delay)
      for each in messages { @send(each.id) }
      @advance(node)
    }
    :ignored_repeat(reply) => {
      @events.push(:ignored_repeat(node, message.id))
      @launch(reply, delay)
    }
    :acknowledged => panic("the packet was a message")
  }
}
