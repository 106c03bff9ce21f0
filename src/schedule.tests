fn routine(revision: Str, start: Int, end: Int) -> Portion {
  Portion { revision, is_urgent: false, span: Span { start, end } }
}

fn urgent(revision: Str, start: Int, end: Int) -> Portion {
  Portion { ..routine(revision, start, end), is_urgent: true }
}

test "urgent bytes go first, and a range is split between contacts" {
  var queue =
    Queue([routine("a", 0, 50), routine("a", 70, 80), urgent("b", 10, 110), urgent("c", 0, 5)])
  expect queue.fill(70, 10) == [urgent("b", 10, 70)]
  expect queue.fill(100, 10) == [urgent("b", 70, 110), urgent("c", 0, 5), routine("a", 0, 25)]
  expect queue.bytes() == 35
  expect queue.fill(100, 10) == [routine("a", 25, 50), routine("a", 70, 80)]
  expect queue.fill(100, 10).is_empty()
}

test "a contact that can't carry more than a request's overhead gets nothing" {
  var queue = Queue([routine("a", 0, 50)])
  expect queue.fill(each(0, 9, 10), 10).is_empty()
  expect queue.fill(11, 10) == [routine("a", 0, 1)]
}

type Small = Int where 0 <= it <= 12

fn each_byte(portions: [Portion]) -> List<(Text, Int)> {
  portions.flat_map(it => List.filled_by(it.span.size(), i => (it.revision, it.span.start + i)))
}

test "the contacts carry the wanted bytes in order" (
  files: List<(Bool, Small)>,
  contacts: List<(Small, Small)>,
) {
  var wanted = List<Portion>()
  for number, (is_urgent, last) in files {
    wanted.push(Portion { revision: "{number}", is_urgent, span: Span { start: 0, end: last + 1 } })
  }

  in_order = each_byte(wanted.filter(it => it.is_urgent) + wanted.filter(it => not it.is_urgent))
  var queue = Queue(wanted), sent = List<(Text, Int)>()
  for (capacity, overhead) in contacts { sent += each_byte(queue.fill(capacity * 3, overhead)) }
  expect sent == in_order[..in_order.size - queue.bytes()]
}
