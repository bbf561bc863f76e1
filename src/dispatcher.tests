import ./farms { sketch }

// Each order, without what follows its route.
fn orders_at(edit dispatcher: Dispatcher, now: Minute) -> List<Text> {
  dispatcher.send_moves(now).map(order => Text(order.cut_text(". About").0))
}

test "a herd waits for a silent rider's lane for a while, and then goes around" {
  var dispatcher = Dispatcher.new(Day.new(sketch("AxB CxD CtuvwyzD", "AB CD")))
  expect orders_at(edit dispatcher, 0) == ["R1, move 1: take AB, 100 head, A [g0.1] x [g0.2] B"]
  expect orders_at(edit dispatcher, 60).is_empty()
  expect orders_at(edit dispatcher, 90) is [order]
    and order.contains("take CD")
    and order.contains(" t ")
}

test "a move that turned back is sent again" {
  var dispatcher = Dispatcher.new(Day.new(sketch("AB", "AB")))
  expect orders_at(edit dispatcher, 0).size == 1
  _ = dispatcher.hear("1 AB A 99")
  expect orders_at(edit dispatcher, 0) == ["R1, move 2: take AB, 99 head, A [g0.1] B"]
}

test "a confirmation that comes too late starts nothing" {
  var dispatcher = Dispatcher.new(Day.new(sketch("AxB CxD", "AB CD", dark: 100)))
  expect orders_at(edit dispatcher, 0).size == 1
  _ = dispatcher.hear("1 AB B 100")
  expect orders_at(edit dispatcher, 70).is_empty() and dispatcher.is_finished(70)
}

test "the day waits while a herd's place is in doubt" {
  var dispatcher = Dispatcher.new(Day.new(sketch("AB CD", "AB CD", riders: 1)))
  expect orders_at(edit dispatcher, 0).size == 1
  for line in ["1 AB B 100", "1 AB D 100"] { _ = dispatcher.hear(line) }
  expect orders_at(edit dispatcher, 20).is_empty() and not dispatcher.is_finished(20)
  _ = dispatcher.hear("1 AB B 100")
  expect orders_at(edit dispatcher, 20).size == 1
}
