fn shown(amounts: [Credit]) -> Text { amounts.map(amount => "{amount}").join(" ") }

fn total(amounts: [Credit]) -> Credit {
  var sum = Credit.zero()
  for amount in amounts { sum = sum.plus(amount) }
  sum
}

expect shown(Credit.whole().split(1)) == "1"
expect shown(Credit.whole().split(3)) == "1/2 1/4 1/4"
expect shown(Credit.whole().split(4)) == "1/4 1/4 1/4 1/4"
expect shown(Credit.whole().split(5)) == "1/4 1/4 1/4 1/8 1/8"
expect Credit.whole().half().minus(Credit.whole()) is none

test "amounts are shown in lowest terms" {
  eighths = Credit.whole().split(8)
  expect shown(List.filled_by(9, count => total(eighths[..count])))
    == "0 1/8 1/4 3/8 1/2 5/8 3/4 7/8 1"
}

test "two units aren't one" { expect not Credit.whole().plus(Credit.whole()).is_whole() }

test "the smallest sliver is still missed" {
  var sliver = Credit.whole()
  for _ in 0..100 { sliver = sliver.half() }
  rest = Credit.whole().minus(sliver) else panic("a sliver is less than the whole")
  expect "{rest}" == "1267650600228229401496703205375/1267650600228229401496703205376"
  expect not rest.is_whole() and not sliver.is_zero()
  expect rest.plus(sliver).is_whole()
}

type PieceCount = Int where 1 <= it <= 9

test "pieces of pieces add up to the whole" (splits: List<(u8, PieceCount)>) {
  var pieces: List<Credit> = [Credit.whole()]
  for (choice, count) in splits {
    chosen = pieces.swap_remove(Int(choice) % pieces.size)
    pieces.append(chosen.split(count))
  }

  expect total(pieces).is_whole()
  expect not total(pieces[1..]).is_whole()
}
