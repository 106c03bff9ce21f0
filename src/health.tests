// These scenes ask the real server for /healthz while its disk fails.
import sim
import tasks
import server/saved_state_disk
import server/scenarios {
  Checkpoint, checkpoint, close, set_disk_fault, start, wait, write, write_bytes,
}
import server/verbs { Verbs }
import ./access { Engineer }
import ./clients {
  declaration, declare, deliver, download, electrician, engineer, four_lines, gaps, health_status,
  lines, missing, random_bytes, record, send_pack, set_contacts, station_head, three_lines, upload,
  uploaded, with_server, withdraw,
}
import ./disk { run_upkeep, send_panel }
import ./state { UrgentMark }

with scenarios

test "a table that upkeep can't read counts as damage, as it does when a request can't" {
  with_server(() => {
    _ = deliver("hut.txt", random_bytes(100_000, seed: 1))
    wait(9h)
    start([])
    since = checkpoint()
    for _ in 0..5 {
      Disk.read_at_yielding.answer_next(:failed(:other))
      Disk.read_at.answer_next(:failed(:other))
    }

    run_upkeep()
    expect since.was_logged("couldn't be read from the disk") and health_status() == 503
  })
}

test "a server is unhealthy from when a full disk fails an upload until it saves another" {
  with_server(() => {
    id = declare("hut.txt", three_lines).text_at("id")
    set_disk_fault(:full)
    expect upload(id, 0, lines([1])).status() == 507 and health_status() == 503
    set_disk_fault(:ok)
    expect health_status() == 503
    expect upload(id, 0, lines([1])).status() == 200 and health_status() == 200
  })
}

test "a server is unhealthy from when a full disk fails a declaration until it saves an upload" {
  with_server(() => {
    first = random_bytes(200_000, seed: 1)
    id = deliver("list.csv", first)
    var file = copy first
    file[100_000] ^= 1
    revised = declaration("list.csv", file, in_blocks_of: 1_024)

    set_disk_fault(:full)
    expect electrician().post("/revisions", revised).status() == 507 and health_status() == 503
    expect download(id).bytes() == first
    set_disk_fault(:ok)
    expect health_status() == 503
    again = electrician().post("/revisions", revised)
    expect again.status() == 201 and again.json_at("missing") == gaps([(99_328, 1_024)])
    expect health_status() == 503
    done = upload(again.text_at("id"), 99_328, file[99_328..][..1_024])
    expect done.text_at("status") == "released" and health_status() == 200
  })
}

test "a server that can't save what it finds by searching again is unhealthy" {
  with_server(() => {
    id = declare("shed.txt", four_lines).text_at("id")
    _ = deliver("hut.txt", three_lines)
    set_disk_fault(:full)
    expect declare("shed.txt", four_lines, ["hut.txt"]).status() == 507 and health_status() == 503
    set_disk_fault(:ok)
    expect missing(id) == gaps([(0, 64)]) and health_status() == 503
    expect send_pack(id, record(0, lines([1]))).status() == 200 and health_status() == 200
  })
}

const contact = ("2040-06-21T10:00:00Z", 600)

fn drop_link_in_declaration() {
  body = declaration("shed.txt", three_lines)
  _ = write("link", station_head("POST /revisions", body.size) + body[..body.size / 2], 1s)
  close("link")
}

test "a change that's refused or cut off leaves the server healthy" {
  with_server(() => {
    id = deliver("hut.txt", three_lines)
    in_15s = declaration("hut.txt", three_lines, in_blocks_of: 15)
    expect electrician().post("/revisions", in_15s).status() == 400 and health_status() == 200
    good = declaration("hut.txt", three_lines)
    expect engineer().post("/revisions", good).status() == 403 and health_status() == 200
    expect withdraw(id).status() == 409 and health_status() == 200
    expect set_contacts([contact, contact]).status() == 400 and health_status() == 200
    drop_link_in_declaration()
    expect health_status() == 200
  })
}

type Step =
  | fill_disk
  | break_disk
  | mend_disk
  | restart
  | upload
  | pack
  | long_pack
  | upload_and_hang_up
  | upload_again
  | upload_nothing
  | upload_too_much
  | upload_to_unknown
  | bad_pack
  | silent_link
  | declare
  | declare_and_hang_up
  | search_again
  | withdraw
  | set_timetable
  | mark
  | unmark
  | bad_declaration
  | cut_off_declaration
  | withdraw_released
  | bad_timetable
  | wrong_side
  | reuse_key

type Steps = List<Step> where it.size <= 5

// Sends the first of two bytes, and leaves the link open.
fn begin_upload(id: Str, at: Int, first: [u8]) {
  head = station_head("PUT /revisions/{id}/bytes/{at}", 2)
  _ = write_bytes("link", concat([head, first]), 0s)
}

// `file` has been uploaded as far as `at`.
fn take_step(step: Step, id: Str, file: [u8], at: Int) {
  match step {
    :fill_disk => set_disk_fault(:full, optional: true)
    :break_disk => set_disk_fault(:error, optional: true)
    :mend_disk | :restart => {
      set_disk_fault(:ok)
      wait(1m)
      if step is :restart { start([]) }
    }
    :upload => _ = upload(id, at, file[at..][..1])
    :pack => _ = send_pack(id, record(at, file[at..][..1]))
    // This takes more than one change.
    :long_pack => {
      records = List.filled_by(300, i => record(at + i, file[at + i..][..1]))
      _ = send_pack(id, records.flat_map(it => it))
    }
    :upload_and_hang_up | :silent_link => {
      begin_upload(id, at, if step is :silent_link { "" } else { file[at..][..1] })
      if step is :silent_link { wait(2m) }
      close("link")
      wait(1s)
    }
    :upload_again => _ = upload(id, 0, file[..at])
    :upload_nothing => _ = upload(id, at, "")
    :upload_too_much => _ = upload(id, 1, file)
    :upload_to_unknown => _ = upload("unknown", 0, file)
    :bad_pack => _ = send_pack(id, record(at, ""))
    :declare => _ = declare("{checkpoint().at}.txt", three_lines)
    :declare_and_hang_up => {
      body = declaration("{checkpoint().at}.txt", three_lines)
      _ = write("link", station_head("POST /revisions", body.size) + body, 0s)
      close("link")
      wait(1s)
    }
    :search_again => _ = declare("shed.txt", four_lines, ["hut.txt"])
    :withdraw => _ = withdraw(newest("mast.txt") else "unknown")
    :set_timetable => _ = set_contacts([contact])
    :mark => _ = engineer().put("/urgent/{checkpoint().at}.txt", "")
    :unmark => _ = engineer().delete("/urgent/hut.txt")
    :bad_declaration => _ = declare("hut.txt", three_lines, described: four_lines)
    :cut_off_declaration => drop_link_in_declaration()
    :withdraw_released => _ = withdraw(newest("hut.txt") else "unknown")
    :bad_timetable => _ = set_contacts([contact, contact])
    :wrong_side => _ = electrician().put("/urgent/hut.txt", "")
    :reuse_key => {
      careless = engineer().with_header("idempotency-key", "always-the-same")
      _ = (careless.put("/urgent/a", ""), careless.put("/urgent/b", ""))
    }
  }
}

fn newest(name: Str) -> Text? {
  listed = electrician().get("/revisions?name={name}")
  if listed.int_at("revisions.size") == 0 { none } else { listed.text_at("revisions.0.id") }
}

// This goes by the log, since a client that has hung up gets no reply.
fn has_failed_change(since: Checkpoint) -> Bool {
  since.log_lines().any(line => line.contains("http: 50") and not line.contains("(GET /"))
}

fn expect_health_follows_saves(steps: [Step]) {
  file = random_bytes(3_000, seed: 1)
  with_server(() => {
    id = declare("panel.dxf", file).text_at("id")
    _ = upload(id, 0, file[..1])
    _ = (
      declare("shed.txt", four_lines),
      declare("mast.txt", four_lines),
      deliver("hut.txt", three_lines),
    )
    _ = engineer().put("/urgent/hut.txt", "")
    var is_well = true, is_sound = true
    for step in steps {
      (since, before) = (checkpoint(), uploaded(id))
      take_step(step, id, file, before)
      if step is :restart or uploaded(id) > before { is_well = true }
      if step is :fill_disk | :break_disk { is_sound = false }

      // Until the disk has failed, nothing that a client does counts, whatever status it gets.
      if has_failed_change(since) and not is_sound { is_well = false }
      expect health_status() == if is_well { 200 } else { 503 }
    }

    set_disk_fault(:ok)
  })
}

test "only a change that can't be saved makes the server unhealthy, and only an upload mends that" {
  set_time_limit(5m)
  (fault, step) = (each(Step.fill_disk, Step.break_disk), each(Step.all))
  expect_health_follows_saves([step, fault, step, :upload, :mend_disk, step])
}

test "a server is unhealthy from when it can't save a change until it saves an upload or restarts" (
  before: Steps,
  first: Step,
  after: Steps,
) {
  set_time_limit(5m)
  expect_health_follows_saves(before + [Step.fill_disk, first, Step.pack] + after)
}

// Sends all but the last two bytes of a file, and leaves them where only the disk has them.
fn put_on_disk(file: [u8]) -> Text {
  id = send_panel(file, file.size - 2)
  wait(9h)
  start([])
  id
}

test "a server whose disk hangs as it reads for an upload is unhealthy" {
  sim.allow_panics(2)  // The store stops a read that takes too long with a panic.
  has_saved_some = each(false, true)
  with_server(() => {
    file = random_bytes(200, seed: 1)
    id = put_on_disk(file)
    begin_upload(id, 198, if has_saved_some { file[198..199] } else { "" })
    wait(1s)
    set_disk_fault(:stalled("data/store"))
    _ = write_bytes("link", file[uploaded(id)..], 1m)
    set_disk_fault(:ok)
    wait(1s)
    expect uploaded(id) < 200 and health_status() == 503
    expect upload(id, 0, file).text_at("status") == "released" and health_status() == 200
  })
}

test "a server whose disk hangs as it reads for a declaration or a withdrawal is unhealthy" {
  is_withdrawal = each(false, true)
  with_server(() => {
    file = random_bytes(200, seed: 1)
    id = put_on_disk(file)
    body = declaration("other.dxf", file, ["panel.dxf"])
    request = if is_withdrawal {
      station_head("DELETE /revisions/{id}", 0)
    } else {
      station_head("POST /revisions", body.size) + body
    }

    set_disk_fault(:stalled("data/store"))
    _ = write("link", request, 70s)
    set_disk_fault(:ok)
    expect write("link", "", 1s)[0].status() == if is_withdrawal { 503 } else { 504 }
    expect health_status() == 503
    expect upload(id, 0, file).text_at("status") == "released" and health_status() == 200
  })
}

test "a download that a hung disk stops isn't a failed save" {
  with_server(() => {
    file = random_bytes(200, seed: 1)
    id = put_on_disk(file)
    _ = upload(id, 0, file)
    start([])
    set_disk_fault(:stalled("data/store"))
    (reply, _) = tasks.all(
      () => download(id),
      () => {
        wait(40s)
        set_disk_fault(:ok)
      },
    )
    expect reply.status() == 503 and health_status() == 200
  })
}

// Work takes no time in a scene, so this stands for a search that uses all of a request's.
fn write_late(caller: Engineer, request: Request) -> Response {
  _ = tasks.sleep(1m)
  watched_write(request, caller.user, (state, tx) => {
    state.urgent.put("hut.txt", UrgentMark { by: tx.user_id, at: tx.now })
    http.empty(204)
  })
}

fn serve_late_writes() {
  tokens = access.Tokens.from_settings()
  with Health = Findings(), saved_state.Store = saved_state_disk.open(database) {
    http.serve(
      "127.0.0.1",
      8090,
      http.Config { time_limit: 25s },
      request => tokens.sign_in(request),
      answer_failure,
      router => {
        router.write("PUT /late", write_late)
        router.health("/healthz", is_good)
      },
      store: database.upkeep(),
    )
  }
}

fn late_main() -> u8 {
  serve_late_writes() catch _ { return 1 }
  0
}

test "a request that uses up its own time leaves the server healthy" {
  scenarios.run(late_main, settings: clients.tokens.map(it => it[..]), () => {
    expect engineer().put("/late", "").status() == 503 and health_status() == 200
  })
}

test "waiting behind changes that get through isn't a stall" {
  began = Clock.monotonic()
  var busy = Findings()
  busy.note_progress(began - 1h)
  expect busy.stalled_for(began, began + 30s) == 30s
  busy.note_progress(began + 24s)
  expect busy.stalled_for(began, began + 30s) == 6s
}

test "uploads at the same time don't hide that the disk has begun to fail" {
  with_server(() => {
    id = declare("hut.txt", three_lines).text_at("id")
    set_disk_fault(:error_after(1), optional: true)
    statuses = simulate(only: [], () => {
      tasks.map_index(3, i => upload(id, 16 * i, three_lines[16 * i..][..16]).status())
    })

    expect health_status() == if statuses == [200, 200, 200] { 200 } else { 503 }
  })
}

test "changes of other kinds at the same time don't hide that the disk has begun to fail" {
  with_server(() => {
    set_disk_fault(:error_after(1), optional: true)
    statuses = simulate(only: [], () => {
      tasks.all(
        () => declare("hut.txt", three_lines).status(),
        () => set_contacts([contact]).status(),
        () => engineer().put("/urgent/hut.txt", "").status(),
      )
    })

    expect health_status() == if statuses == (201, 204, 204) { 200 } else { 503 }
  })
}
