// Checks when each message is sent again or moves to its standby.
import ../agenda { Tick }
import ../message { MessageId }
import ../scenario { Scenario }
import ../shares { NodeId }
import ../simulation { Simulation }
import ./worlds { NodeNumber, Rush, World }

// What the rules say of a message that hasn't been acknowledged.
type Parcel { to: NodeId, standby: NodeId?, due: Tick }

// Runs a world to its end, and checks each time that a message is sent again or moves. The last two
// arguments are one tick more than the slowest round trips.
fn Simulation.check_retries(edit self, world: World, local_patience: Tick, remote_patience: Tick) {
  var parcels = Map<MessageId, Parcel>(), is_down = [false; 3]
  var last_moved_from = Map<NodeId, Tick>(), next_due: Tick? = none
  while @step(none) is some(events) {
    now = @now()
    for event in events {
      match event {
        :sent(message) => {
          habits = world.services[message.id.sender]
          standby = if message.body is :work(to, _, _) { habits.standby_for(to) } else { none }
          parcels[message.id] = Parcel { to: message.recipient(), standby, due: now }
        }
        :sent_again(id) => expect parcels[id].due <= now and not is_down[parcels[id].to]
        :moved(id, standby) => {
          edit parcel = parcels[id]
          expect parcel.due <= now and parcel.standby == standby
          expect is_down[parcel.to] and not is_down[standby]
          last_moved_from[parcel.to] = now
          parcel = Parcel { to: standby, standby: none, due: now }
        }
        :accepted(node, id) => {
          expect parcels[id].to == node
          parcels[id].standby = none
        }
        :crashed(node) => {
          is_down[node] = true
          for id, edit parcel in parcels {
            if id.sender == node { parcel.due = now }
          }
        }
        :restarted(node) => {
          is_down[node] = false
          expect last_moved_from.get(node) != now
        }
        else => {}
      }

      id = match event {
        :sent(message) => message.id
        :sent_again(sent) | :moved(sent, _) => sent
        else => continue
      }

      is_local = world.services[id.sender].is_abroad == world.services[parcels[id].to].is_abroad
      parcels[id].due = now + if is_local { local_patience } else { remote_patience }
    }

    // Time hasn't passed a message by.
    expect next_due is none or next_due is some(tick) and now <= tick
    parcels.retain((id, _) => @network.nodes[id.sender].outbox.has(id.number))
    next_due = parcels
      .filter_map((id, parcel) => {
        has_taker = not @is_down(parcel.to) or parcel.standby is some(node) and not @is_down(node)
        if has_taker and not @is_down(id.sender) { max(parcel.due, now) } else { none }
      })
      .min()
  }

  expect next_due is none
}

test "a message is sent again or moves just when it's due, and both of its ends are up" (
  world: World,
  last_crash: (NodeNumber, u8)?,
  seed: Int,
) {
  var simulation = world.start_with(last_crash, seed)
  simulation.check_retries(world, local_patience: 11, remote_patience: 121)
}

test "a message is sent again or moves on time, even when much happens within each tick" (
  rush: Rush,
  seed: Int,
) {
  var simulation = Simulation(Scenario(rush.plan()), seed)
  simulation.check_retries(rush.world, local_patience: 5, remote_patience: 7)
}
