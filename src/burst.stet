// The work that a batch's routes call for.
import ./shares { NodeId }

must only panic explicitly

// No chain is this long.
pub const no_max_hops = Int.max_value()

// Where a message goes. It's only for orders whose own chain has fewer than `max_hops` messages.
pub data Target { to: NodeId, standby: NodeId? = none, max_hops: Int = no_max_hops }

// The messages that one route calls for.
pub data Burst { target: Target, count: Size }

pub fn Burst.is_open_to(self, hops: Int) -> Bool { @count > 0 and hops < @target.max_hops }

// Draws a count for each route that's open to a chain of this many hops, and for no other.
pub fn draw_bursts(routes: [Target], hops: Int, draw_count: fn(Size) -> Size) -> List<Burst> {
  var bursts = List<Burst>()
  for at, target in routes {
    if hops < target.max_hops { bursts.push(Burst { target, count: draw_count(at) }) }
  }

  bursts
}

// True if there's a message for an order whose chain has this many hops.
pub spec fn calls_for_work(bursts: [Burst], hops: Int) -> Bool {
  any burst in bursts { burst.count > 0 and hops < burst.target.max_hops }
}

// The shortest chain that there's no message for.
pub fn reach_of(bursts: [Burst]) -> Int {
  claim result >= 0 and not calls_for_work(bursts, result)
  claim every hops: Int { hops < 0 or (hops < result) == calls_for_work(bursts, hops) }

  var reach = 0
  for burst in bursts {
    if burst.count > 0 { reach = max(reach, burst.target.max_hops) }
  }

  reach
}

// Each burst's target, once for each of its messages.
pub spec fn spelled_out(bursts: [Burst]) -> [Target] {
  claim result.size == bursts.sum(burst => burst.count)
  claim every target in result {
    any burst in bursts { burst.count > 0 and burst.target == target }
  }

  claim every burst in bursts { burst.count == 0 or result.has(burst.target) }

  last = bursts.last() else return []
  spelled_out(bursts[..bursts.size - 1]) + range_list(0, last.count).map(_ => last.target)
}

pub fn targets_of(bursts: [Burst]) -> List<Target> {
  claim identical(result, spelled_out(bursts))

  var targets = List<Target>()
  for burst in bursts { targets.grow_by(burst.count, burst.target) }

  targets
}
