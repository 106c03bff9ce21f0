// These tests run the real server on a simulated network, disk and clock.
import server/scenarios { anonymous, power_loss, start }
import ./clients { electrician, engineer }

with scenarios

fn with_server(scene: fn()) {
  scenarios.run(main, settings: clients.tokens.map(it => it[..]), scene)
}

test "an urgent mark lasts until headquarters clears it" {
  with_server(() => {
    for _ in 0..2 {
      expect engineer().put("/urgent/panel%207.dxf", "").status() == 204
    }

    power_loss()
    start([])
    listed = electrician().get("/urgent")
    expect listed.int_at("urgent.size") == 1
    expect listed.text_at("urgent.0.name") == "panel 7.dxf"
      and listed.text_at("urgent.0.by") == "hugo"

    expect engineer().delete("/urgent/panel%207.dxf").status() == 204
    expect electrician().get("/urgent").int_at("urgent.size") == 0
  })
}

// Each route that's for one side refuses the other, and every route refuses a stranger.
test "each side keeps to its own routes" {
  routes = [
    ("PUT", "/urgent/a", some(electrician())),
    ("DELETE", "/urgent/a", some(electrician())),
    ("GET", "/urgent", none),
  ]

  with_server(() => {
    guesser = anonymous().with_header("authorization", "Bearer [REDACTED]")
    for (method, path, other_side) in routes {
      expect anonymous().call(method, path, "").status() == 401
      expect guesser.call(method, path, "").status() == 401
      if other_side is some(client) { expect client.call(method, path, "").status() == 403 }
    }
  })
}
