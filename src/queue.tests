type Number = Int where 0 <= it <= 4

fn order(number: Size) -> OrderId { OrderId { origin: 0, number } }

// A job with one unit for each mention of an order.
fn job_of(numbers: [Number]) -> Job {
  var shares = Shares.new()
  for number in numbers { shares.add(order(number), Credit.whole()) }
  Job(shares)
}

fn shown(shares: Shares) -> List<Text> {
  shares.by_order.map((id, share) => "{share.amount} of {id.number}")
}

test "removing an order leaves the other shares as they were listed, and a job with none is gone" {
  var queue = Queue()
  queue.push(job_of([0]))
  queue.push(job_of([0, 1, 2, 3, 4]))
  queue.push(job_of([1]))
  queue.push(job_of([2]))
  expect "{queue.remove(order(0))} and {queue.remove(order(1))}" == "2 and 2" and queue.size == 2

  queue.start(2)
  expect shown(queue.take_batch()) == ["2 of 2", "1 of 3", "1 of 4"] and queue.is_empty()
}

test "a batch that's under way keeps its shares, until it's interrupted" {
  var queue = Queue()
  for _ in 0..3 { queue.push(job_of([0])) }
  queue.start(2)
  expect "{queue.remove(order(0))}" == "1" and queue.size == 2
  expect queue.remove(order(0)).is_zero()

  expect queue.interrupt() == [order(0)]
  expect "{queue.remove(order(0))}" == "2" and queue.is_empty()
}

type Step = push(Number, [Number?; 3]) | start(u8) | interrupt | finish | remove(Number)

test "a queue agrees with plain lists" (steps: [Step; 40]) {
  var queue = Queue(), batch = List<List<Number>>(), waiting = List<List<Number>>()
  for step in steps {
    match step {
      :push(first, others) => {
        var numbers: List<Number> = [first]
        numbers.extend(others.filter_map(other => other))
        queue.push(job_of(numbers))
        waiting.push(numbers)
      }
      :start(choice) => if batch.is_empty() and not waiting.is_empty() {
        count = 1 + Int(choice) % waiting.size
        queue.start(count)
        for _ in 0..count { batch.push(waiting.remove(0)) }
      }
      :interrupt => {
        _ = queue.interrupt()
        waiting = replace(edit batch, []) + waiting
      }
      :finish => if not batch.is_empty() {
        numbers = replace(edit batch, []).flat_map(job => job)
        expect shown(queue.take_batch()) == shown(job_of(numbers).shares)
      }
      :remove(number) => {
        units = waiting.sum(job => job.count(each => each == number))
        expect "{queue.remove(order(number))}" == "{units}"
        for edit job in waiting { job.retain(each => each != number) }
        waiting.retain(job => not job.is_empty())
      }
    }

    expect queue.batch_size == batch.size and queue.size == batch.size + waiting.size
  }
}
