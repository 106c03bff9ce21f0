// Setting, clearing and listing urgent marks. planning.tests has what they do to a plan.
import server/scenarios { power_loss, start }
import ./clients { electrician, engineer, with_server }

with scenarios

test "an urgent mark lasts until headquarters clears it" {
  with_server(() => {
    for _ in 0..2 {
      expect engineer().put("/urgent/panel%207.dxf", "").status() == 204
    }

    power_loss()
    start([])
    listed = electrician().get("/urgent")
    expect listed.int_at("urgent.size") == 1
    expect listed.text_at("urgent.0.name") == "panel 7.dxf"
      and listed.text_at("urgent.0.by") == "hugo"

    expect engineer().delete("/urgent/panel%207.dxf").status() == 204
    expect electrician().get("/urgent").int_at("urgent.size") == 0
  })
}
