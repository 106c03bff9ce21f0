// Setting, clearing and listing urgent marks. planning.tests has what they do to a plan.
import server/scenarios { Reply, power_loss, start, wait }
import ./clients { electrician, engineer, with_server }

with scenarios

test "an urgent mark lasts until headquarters clears it" {
  with_server(() => {
    for _ in 0..2 {
      expect engineer().put("/urgent/panel%207.dxf", "").status() == 204
    }

    power_loss()
    start([])
    listed = electrician().get("/urgent")
    expect listed.int_at("urgent.size") == 1
    expect listed.text_at("urgent.0.name") == "panel 7.dxf"
      and listed.text_at("urgent.0.by") == "hugo"

    expect engineer().delete("/urgent/panel%207.dxf").status() == 204
    expect electrician().get("/urgent").int_at("urgent.size") == 0
  })
}

fn names_in(page: Reply) -> List<Text> {
  json.decode<MarkList>(page.body).urgent.map(it => it.name)
}

test "marks are listed by name in pages of 100, and marking a name again changes nothing" {
  names = List.filled_by(101, number => "f{number.zero_pad(3)}")
  with_server(() => {
    for name in names.reversed() { _ = engineer().put("/urgent/{name}", "") }
    first = engineer().get("/urgent")
    expect names_in(first) == names[..100]
    second = engineer().get("/urgent?from={first.text_at("next")}")
    expect names_in(second) == ["f100"] and not second.body.contains("next")

    wait(1s)
    expect engineer().put("/urgent/f000", "").status() == 204
    expect engineer().get("/urgent").json_at("urgent.0") == first.json_at("urgent.0")
  })
}
