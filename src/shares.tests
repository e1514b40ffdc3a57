const first = OrderId { origin: 0, number: 0 }
const second = OrderId { origin: 1, number: 0 }

fn shown(shares: Shares) -> Text { "{shares.share_of(first)} and {shares.share_of(second)}" }

fn Shares.split_into(self, count: Size) -> List<Shares> {
  @split(List.filled(count, Int.max_value()))
}

test "a batch keeps orders apart, even if they have the same number" {
  var batch = copy Shares.whole(first).split_into(2)[0]
  batch.add_all(Shares.whole(second).split_into(2)[0])
  expect shown(batch) == "1/2 and 1/2"
}

test "a batch adds up the shares of one order" {
  parts = Shares.whole(first).split_into(3)
  var batch = copy parts[0]
  batch.add_all(parts[2])
  expect shown(batch) == "3/4 and 0"
}

test "splitting a batch splits each order's share" {
  var batch = Shares.whole(first)
  batch.add_all(Shares.whole(second).split_into(4)[0])
  expect batch.split_into(3).map(shown) == ["1/2 and 1/8", "1/4 and 1/16", "1/4 and 1/16"]
}

test "a batch keeps each order's longest chain, and splitting adds a hop to each" {
  var batch = Shares.whole(first)
  for hops in [2, 7, 3] { batch.add(second, Credit.whole(), hops) }
  expect batch.split_into(2)[1].by_order.map((_, share) => share.hops) == [1, 8]
}

test "a share is only halved among the parts whose limit it's below" {
  var batch = Shares.whole(first)
  batch.add(second, Credit.whole(), hops: 2)
  expect batch.split([2, 3, 0, 9]).map(shown)
    == ["1/2 and 0", "1/4 and 1/2", "0 and 0", "1/4 and 1/2"]
}

test "no credit isn't a share" {
  var shares = Shares.new()
  shares.add(first, Credit.zero())
  expect shares.by_order.is_empty()
}
