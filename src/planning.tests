// Setting the timetable, and asking for plain and packed plans.
import time
import server/scenarios { checkpoint, move_clock, power_loss, start }
import ./clients {
  declare, deliver, electrician, engineer, fetch_packed, lines, noon, packs_planned, planned,
  record, revise_hut, send_pack, set_contacts, ten, three_lines, upload, with_server,
}

with scenarios

test "a timetable replaces the last one, unless it's refused" {
  with_server(() => {
    _ = declare("hut.txt", lines([1]))
    _ = set_contacts([(ten, 11), (noon, 11)])
    expect set_contacts([(ten, 7_201), (noon, 40)]).text_at("error") == "overlap"
    expect set_contacts([(ten, 0)]).status() == 400
    expect set_contacts([("+010000-01-01T00:00:00Z", 1)]).status() == 400
    expect set_contacts([("+020237-04-25T10:45:02.423489Z", 1)]).status() == 400
    expect planned() == ["hut.txt 0+1", "hut.txt 1+1"]

    expect set_contacts([("2001-01-01T00:00:00Z", 60), ("9999-12-31T23:59:59Z", 86_400)]).status()
      == 204
    expect planned() == ["hut.txt 0+16"]
  })
}

test "a contact's overhead is 512 bytes if it's left out" {
  with_server(() => {
    _ = declare("hut.txt", three_lines)
    contact = `{"starts_at":"2040-01-01T00:00:00Z","seconds":530,"bytes_per_second":1}`
    _ = electrician().put("/contacts", "\{\"contacts\":[{contact}]}")
    expect planned() == ["hut.txt 0+18"]
    expect electrician().get("/plan").int_at("unscheduled_bytes") == 30
    expect packs_planned() == (["hut.txt [[0,10]]"], 38)
  })
}

// ## Plain plans

test "the plan has only missing bytes, and follows the urgent marks" {
  with_server(() => {
    _ = deliver("hut.txt", lines([2]))
    _ = declare("hut.txt", three_lines)
    _ = declare("mast.txt", lines([4]))
    expect planned().is_empty() and engineer().get("/plan").int_at("unscheduled_bytes") == 48

    expect set_contacts([(noon, 100), (ten, 40)]).status() == 204
    routine = planned()
    expect routine == ["hut.txt 0+16, hut.txt 32+4", "hut.txt 36+12, mast.txt 0+16"]
    _ = engineer().put("/urgent/mast.txt", "")
    expect planned() == ["mast.txt 0+16, hut.txt 0+4", "hut.txt 4+12, hut.txt 32+16"]

    next = electrician().get("/plan?contacts=1")
    expect next.int_at("contacts.size") == 1 and next.int_at("unscheduled_bytes") == 28
    _ = engineer().delete("/urgent/mast.txt")
    expect planned() == routine
  })
}

test "marking a finished file makes its next revision urgent" {
  with_server(() => {
    _ = deliver("mast.txt", lines([1]))
    _ = engineer().put("/urgent/mast.txt", "")
    _ = declare("hut.txt", lines([2]))
    _ = declare("mast.txt", lines([3]))
    _ = set_contacts([(ten, 100)])
    expect planned() == ["mast.txt 0+16, hut.txt 0+16"]
  })
}

test "what a contact didn't carry moves to the next" {
  with_server(() => {
    id = declare("hut.txt", three_lines).text_at("id")
    _ = set_contacts([(ten, 40), (noon, 40)])
    expect planned() == ["hut.txt 0+30", "hut.txt 30+18"]

    // 15 seconds and a half are left of the first contact.
    move_clock(time_until(ten) + 24_500ms)
    _ = upload(id, 0, lines([1])[..7])
    expect planned() == ["hut.txt 7+5", "hut.txt 12+30"]

    move_clock(1m)
    power_loss()
    start([])
    expect planned() == ["hut.txt 7+30"]
  })
}

fn time_until(moment: Str) -> Duration {
  (time.parse(moment) else panic("it's a time")) - Moment.from_ms(checkpoint().at)
}

// ## Packed plans

const starts: List<Text> = ["2040-01-01T00:00:00Z", "2040-01-03T00:00:00Z", "2040-01-05T00:00:00Z"]

test "a revision's ranges share a pack in each contact, and urgent packs go first" {
  with_server(() => {
    hut = revise_hut()
    _ = declare("pump.txt", "p".repeat(100))
    _ = engineer().put("/urgent/pump.txt", "")
    _ = set_contacts([(starts[0], 10), (starts[1], 10)], overhead: 50, rate: 25)

    first = "urgent pump.txt [[0,100]], hut.txt [[16,16],[48,10]]"
    expect packs_planned() == ([first, "hut.txt [[58,6],[80,16]]"], 0)
    expect packs_planned("&contacts=1") == ([first], 22)
    expect engineer().get("/plan?packed=true").json_at("contacts.1").replace(hut, "ID")
      == `{"starts_at":"2040-01-03T00:00:00.000Z","ends_at":"2040-01-03T00:00:10.000Z",`
        + `"capacity_bytes":250,`
        + `"packs":[{"revision":"ID","name":"hut.txt","urgent":false,"ranges":[[58,6],[80,16]]}]}`

    plain = electrician().get("/plan?packed=false")
    expect plain.body == electrician().get("/plan").body and not plain.contains("packs")
    expect plain.json_at("contacts.0.portions.1").replace(hut, "ID")
      == `{"revision":"ID","name":"hut.txt","urgent":false,"offset":16,"length":16}`
  })
}

test "a contact is done when not even one byte of the next range fits" {
  with_server(() => {
    _ = revise_hut()
    expect packs_planned() == ([], 48)
    _ = set_contacts([(starts[0], 58), (starts[1], 59), (starts[2], 82)], overhead: 50)
    expect packs_planned() == (["", "hut.txt [[16,1]]", "hut.txt [[17,15],[48,1]]"], 31)
  })
}

test "a further pack begins after 10,000 ranges, and costs another overhead" {
  set_time_limit(5m)
  with_server(() => {
    id = declare("comb.txt", "x".repeat(20_001)).text_at("id")
    _ = send_pack(id, List.filled_by(10_000, i => record(2 * i + 1, "x")).flat_map(it => it))

    // The first pack costs 90,050 bytes, and the second 59.
    _ = set_contacts([(starts[0], 1)], overhead: 50, rate: 90_108)
    expect fetch_packed().contacts[0].packs.map(it => it.ranges.size) == [10_000]
    _ = set_contacts([(starts[0], 1)], overhead: 50, rate: 90_109)
    expect fetch_packed().contacts[0].packs.map(it => it.ranges.size) == [10_000, 1]
  })
}
