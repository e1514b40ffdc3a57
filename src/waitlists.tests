import ./message { Job }
import ./shares { OrderId, Shares }

// Lets the simulation's tests see what waits for a node.
pub fn postponed_at(lists: Waitlists, node: NodeId) -> Deque<Postponed> {
  lists.by_node[node].postponed
}

fn id(number: Size) -> MessageId { MessageId { sender: 0, number } }

// Node 0's first message, which is work for node 1.
fn first_work(standby: NodeId?) -> Message {
  job = Job(Shares.whole(OrderId { origin: 0, number: 0 }))
  Message { id: id(0), body: :work(1, job, standby) }
}

test "a postponed message isn't its sender's to retry, until its turn among the orders comes" {
  var lists = Waitlists(2)
  for number in 0..3 { lists.add(id(number)) }
  lists.postpone_order(1)
  lists.postpone(first_work(standby: none), none)
  expect lists.resume_next(1) == :next_order and lists.to_retry(0) == [1, 2]
  expect lists.resume_next(1) == :message(id(0)) and lists.to_retry(0) == [0, 1, 2]
  expect lists.resume_next(1) is none
}

test "work that waits for two nodes is listed once at each, and only the first back resumes it" {
  var lists = Waitlists(3)
  lists.add(id(0))
  for _ in 0..2 {
    lists.postpone(first_work(standby: 2), 2)
    expect lists.resume_next(1) == :message(id(0))
  }

  expect postponed_at(lists, 2).size == 1 and lists.resume_next(2) is none
}
