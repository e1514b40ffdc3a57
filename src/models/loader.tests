// Checks when each batch starts, and which jobs it takes.
import ../agenda { Tick }
import ../message { MessageId }
import ../scenario { Scenario }
import ../simulation { Simulation }
import ./worlds { Rush }

// A job may miss a batch of its own tick only if its message took no time.
type Arrival { at: Tick, may_miss: Bool }

// An observer of one service, which works out from the trace when each batch should have started.
type Loader {
  service: scenario.Service,
  queue: List<Arrival> = [],
  free_since: Tick = 0,
  left_with_room: Tick = -1,  // when the last batch that wasn't full started
}

fn Loader.arrive(edit self, arrival: Arrival) {
  @queue.push(arrival)
  @expect_nobody_left_behind()
}

fn Loader.finish(edit self, count: Size, now: Tick) {
  started = now - @service.work_ticks
  ready = max(@free_since, @queue[0].at)
  last_arrived = @queue[count - 1].at
  expect count <= @service.batch_size and last_arrived <= started <= ready + @service.batch_wait
  if count == @service.batch_size {
    expect started == max(ready, last_arrived)
  } else {
    expect started == ready + @service.batch_wait
    @left_with_room = started
  }

  @queue.remove_range(0, count)
  @free_since = now
  @expect_nobody_left_behind()
}

fn Loader.expect_nobody_left_behind(self) {
  expect @queue.all(job => job.at > @left_with_room or job.at == @left_with_room and job.may_miss)
}

test "a batch starts when it's full or its wait ends, and leaves no job behind if it has room" (
  rush: Rush,
  seed: Int,
) {
  var simulation = Simulation(Scenario(rush.plan()), seed)
  var loaders = simulation.scenario.plan.services.map(service => Loader { service })
  var work_sent_at = Map<MessageId, Tick>()
  while simulation.step(none) is some(events) {
    now = simulation.now()
    for event in events {
      match event {
        :placed(order) => loaders[order.origin].arrive(Arrival { at: now, may_miss: false })
        :sent(message) if message.body is :work(_, _, _) => work_sent_at[message.id] = now
        :sent_again(id) | :moved(id, _) if work_sent_at.has(id) => work_sent_at[id] = now
        :accepted(node, id) => if work_sent_at.get(id) is some(sent_at) {
          may_miss = sent_at == now and rush.least_delay == 0
          loaders[node].arrive(Arrival { at: now, may_miss })
        }
        :finished(node, count) => loaders[node].finish(count, now)
        :restarted(node) => loaders[node].free_since = now
        else => {}
      }
    }
  }

  expect loaders.all(loader => loader.queue.is_empty())
}
