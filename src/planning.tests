// These scenes ask the real server for packed plans.
import server/scenarios
import ./clients {
  declare, electrician, engineer, fetch_packed, packs_planned, record, revise_hut, send_pack,
  set_contacts, with_server,
}

with scenarios

const starts: List<Text> = ["2040-01-01T00:00:00Z", "2040-01-03T00:00:00Z", "2040-01-05T00:00:00Z"]

test "a revision's ranges share a pack in each contact, and urgent packs go first" {
  with_server(() => {
    hut = revise_hut()
    _ = declare("pump.txt", "p".repeat(100))
    _ = engineer().put("/urgent/pump.txt", "")
    _ = set_contacts([(starts[0], 10), (starts[1], 10)], overhead: 50, rate: 25)

    first = "urgent pump.txt [[0,100]], hut.txt [[16,16],[48,10]]"
    expect packs_planned() == ([first, "hut.txt [[58,6],[80,16]]"], 0)
    expect packs_planned("&contacts=1") == ([first], 22)
    expect engineer().get("/plan?packed=true").json_at("contacts.1").replace(hut, "ID")
      == `{"starts_at":"2040-01-03T00:00:00.000Z","ends_at":"2040-01-03T00:00:10.000Z",`
        + `"capacity_bytes":250,`
        + `"packs":[{"revision":"ID","name":"hut.txt","urgent":false,"ranges":[[58,6],[80,16]]}]}`

    plain = electrician().get("/plan?packed=false")
    expect plain.body == electrician().get("/plan").body and not plain.contains("packs")
    expect plain.json_at("contacts.0.portions.1").replace(hut, "ID")
      == `{"revision":"ID","name":"hut.txt","urgent":false,"offset":16,"length":16}`
  })
}

test "a contact is done when not even one byte of the next range fits" {
  with_server(() => {
    _ = revise_hut()
    expect packs_planned() == ([], 48)
    _ = set_contacts([(starts[0], 58), (starts[1], 59), (starts[2], 82)], overhead: 50)
    expect packs_planned() == (["", "hut.txt [[16,1]]", "hut.txt [[17,15],[48,1]]"], 31)
  })
}

test "a further pack begins after 10,000 ranges, and costs another overhead" {
  set_time_limit(5m)
  with_server(() => {
    id = declare("comb.txt", "x".repeat(20_001)).text_at("id")
    _ = send_pack(id, List.filled_by(10_000, i => record(2 * i + 1, "x")).flat_map(it => it))

    // The first pack costs 90,050 bytes, and the second 59.
    _ = set_contacts([(starts[0], 1)], overhead: 50, rate: 90_108)
    expect fetch_packed().contacts[0].packs.map(it => it.ranges.size) == [10_000]
    _ = set_contacts([(starts[0], 1)], overhead: 50, rate: 90_109)
    expect fetch_packed().contacts[0].packs.map(it => it.ranges.size) == [10_000, 1]
  })
}
