// The lines that --trace prints.
import ./message { Message, MessageId }
import ./simulation { Event, Simulation }

// Describes an event of the step that the simulation has just taken.
pub fn line(run: Simulation, event: Event) -> Text { "[{run.now()}] {describe(run, event)}\n" }

fn describe(run: Simulation, event: Event) -> Text {
  names = run.scenario
  match event {
    :placed(order) => "{names.name_of(order.origin)} starts {run.order_names[order]}"
    :cancelled(order) => "{names.name_of(order.origin)} cancels {run.order_names[order]}"
    :finished(node, count) => "{names.name_of(node)} finishes {count.with_noun("job", "jobs")}"
    :sent(message) => {
      "{label(run, message.id)} goes to {names.name_of(message.recipient())}: {contents(run, message)}"
    }
    :sent_again(id) => "{label(run, id)} is sent again"
    :moved(id, standby) => "{label(run, id)} goes to {names.name_of(standby)} instead"
    :lost(:message(message, _)) => "{label(run, message.id)} is lost"
    :lost(:acknowledgment(id)) => "the acknowledgment of {label(run, id)} is lost"
    :accepted(node, id) => "{names.name_of(node)} accepts {label(run, id)}"
    :ignored_repeat(node, id) => "{names.name_of(node)} ignores a repeat of {label(run, id)}"
    :ended(order) => "{names.name_of(order.origin)} has all of {run.order_names[order]} back"
    :crashed(node) => "{names.name_of(node)} crashes"
    :restarted(node) => "{names.name_of(node)} restarts"
  }
}

fn label(run: Simulation, id: MessageId) -> Text { "{run.scenario.name_of(id.sender)}#{id.number}" }

fn contents(run: Simulation, message: Message) -> Text {
  match message.body {
    :work(_, job, _) => {
      shares =
        job.shares.by_order.map((order, share) => "{share.amount} of {run.order_names[order]}")
      "work with {shares.join(", ")}"
    }
    :credit_return(order, amount, fate) => {
      reason = if fate is :done { "" } else { ", {fate.name}" }
      "return of {amount} of {run.order_names[order]}{reason}"
    }
    :notice(_, order) => "notice that {run.order_names[order]} is cancelled"
  }
}
