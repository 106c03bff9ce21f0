import ./ledger { Span }
import ./revision { Declaration, Revision }

type Small = Int where 0 <= it <= 12

fn each_byte(revision: Text, offset: Int, length: Int) -> List<(Text, Int)> {
  List.filled_by(length, i => (revision, offset + i))
}

// This takes a byte at a time. Each pays for any pack or record that it has to begin.
test "packs carry the wanted bytes in order, and as many as fit" (
  files: List<(Bool, List<Small>)>,
  contacts: List<(Small, Small)>,
) {
  // The state is only asked for each revision's name.
  declared = Declaration { name: "hut.txt", length: 0, sha256: "0".repeat(64) }
  var state = State {}, wanted = List<Portion>()
  for number, (is_urgent, gaps) in files {
    state.revisions.put("{number}", Revision(declared, [], Moment.epoch()))
    for i, last in gaps {
      span = Span { start: 20 * i, end: 20 * i + last + 1 }
      wanted.push(Portion { revision: "{number}", is_urgent, span })
    }
  }

  in_order = (wanted.filter(it => it.is_urgent) + wanted.filter(it => not it.is_urgent)).flat_map(
    it => each_byte(it.revision, it.span.start, it.span.size())
  )
  var queue = Queue(wanted), done = 0
  for (capacity, overhead) in contacts {
    var room = capacity * 7, carried = List<(Text, Int)>()
    for (revision, at) in in_order[done..] {
      if not carried.any(it => it.0 == revision) { room -= overhead }
      room -= if carried.has((revision, at - 1)) { 1 } else { 9 }
      if room < 0 { break }
      carried.push((revision, at))
    }

    packed = take_packs(state, edit queue, capacity * 7, overhead).flat_map(it => {
      it.ranges.flat_map(((offset, length)) => each_byte(it.revision, offset, length))
    })

    expect packed == carried
    done += carried.size
  }
}
