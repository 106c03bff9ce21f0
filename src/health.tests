// What /healthz says when the data is damaged, or a change can't be saved.
import sim
import tasks
import server/saved_state_disk
import server/scenarios {
  Checkpoint, anonymous, checkpoint, close, set_disk_fault, start, wait, write, write_bytes,
}
import server/verbs { Verbs }
import ./access { Engineer }
import ./clients {
  declaration, declare, deliver, download, electrician, engineer, four_lines, gaps, health_status,
  ids_in, lines, missing, random_bytes, record, send_pack, set_contacts, shown, station_head,
  three_lines, upload, uploaded, uploaded_by_id, with_server, withdraw,
}
import ./disk { damage, run_upkeep, send_panel }
import ./state { UrgentMark }

with scenarios

// ## Damage

test "a server that couldn't download or search a damaged file doesn't say that it's healthy" {
  set_time_limit(2m)
  sim.allow_panics(3)  // The store stops a read of damaged bytes with a panic.
  with_server(() => {
    panel = random_bytes(1 << 20, seed: 1)
    _ = (deliver("panel.dxf", panel), deliver("hut.txt", lines([1])))
    damage(panel, 1_000)
    refused = engineer().get("/files/panel.dxf")
    expect refused.status() == 500 and refused.text_at("error") == "damaged"
    for _ in 0..20 { expect health_status() == 503 }
    expect engineer().get("/files/hut.txt").body == lines([1])
    expect engineer().get("/plan").status() == 200
    expect health_status() == 503 and not anonymous().get("/healthz").contains("panel")

    start([])
    expect declare("other.dxf", random_bytes(100, seed: 2), ["panel.dxf"]).status() == 500
    expect ids_in(engineer().get("/revisions?name=other.dxf")).is_empty()
    expect health_status() == 503
  })
}

test "a server that couldn't finish a damaged file doesn't say that it's healthy" {
  set_time_limit(2m)
  sim.allow_panics(1)
  with_server(() => {
    (file, half) = (random_bytes(1 << 20, seed: 1), 1 << 19)
    id = declare("panel.dxf", file).text_at("id")
    _ = upload(id, 0, file[..half])
    damage(file, 1_000)
    expect upload(id, half, file[half..]).status() == 500
    expect shown(id).text_at("status") == "receiving"
    expect health_status() == 503
  })
}

test "requests that meet damage don't spoil others that are made at the same time" {
  set_time_limit(5m)
  sim.allow_panics(2)
  with_server(() => {
    files = List.filled_by(3, i => random_bytes(20_000, seed: i))
    ids = List.filled_by(3, i => deliver("{i}.dxf", files[i]))
    damage(files[1], 10_000)
    statuses = simulate(only: [], () => tasks.map([0, 1, 1, 2], i => download(ids[i]).status()))
    expect statuses == [200, 500, 500, 200] and health_status() == 503
  })
}

test "damage that's met when a search starts over makes the server unhealthy" {
  set_time_limit(5m)
  sim.allow_panics(2)  // The store stops the search, and then its request.
  with_server(() => {
    file = random_bytes(200, seed: 1)
    _ = send_panel(file, 100)
    damage(file, 50)

    // An empty file overtakes the damaged one without reading it.
    (again, _) = simulate(only: [], () => {
      tasks.all(() => declare("panel.dxf", file), () => declare("panel.dxf", ""))
    })

    expect (again.status(), health_status()) is (200, 200) | (500, 503)
  })
}

test "a table that upkeep can't read counts as damage, as it does when a request can't" {
  with_server(() => {
    _ = deliver("hut.txt", random_bytes(100_000, seed: 1))
    wait(9h)
    start([])
    since = checkpoint()
    for _ in 0..5 {
      Disk.read_at_yielding.answer_next(:failed(:other))
      Disk.read_at.answer_next(:failed(:other))
    }

    run_upkeep()
    expect since.was_logged("couldn't be read from the disk") and health_status() == 503
  })
}

test "a client can't make the server unhealthy by getting words about damage into its log" {
  name = "store: 1.table is damaged"
  with_server(() => {
    since = checkpoint()
    _ = deliver(name, lines([1]))
    expect engineer().put("/urgent/{name.percent_encode()}", "").status() == 204
    expect upload(name.percent_encode(), 0, lines([1])).status() == 404
    expect since.was_logged("damaged") and health_status() == 200
  })
}

// ## Failed saves

test "a server is unhealthy from when a full disk fails an upload until it saves another" {
  with_server(() => {
    id = declare("hut.txt", three_lines).text_at("id")
    set_disk_fault(:full)
    expect upload(id, 0, lines([1])).status() == 507 and health_status() == 503
    set_disk_fault(:ok)
    expect health_status() == 503
    expect upload(id, 0, lines([1])).status() == 200 and health_status() == 200
  })
}

test "a server is unhealthy from when a full disk fails a declaration until it saves an upload" {
  with_server(() => {
    first = random_bytes(200_000, seed: 1)
    id = deliver("list.csv", first)
    var file = copy first
    file[100_000] ^= 1
    revised = declaration("list.csv", file, in_blocks_of: 1_024)

    set_disk_fault(:full)
    expect electrician().post("/revisions", revised).status() == 507 and health_status() == 503
    expect download(id).bytes() == first
    set_disk_fault(:ok)
    expect health_status() == 503
    again = electrician().post("/revisions", revised)
    expect again.status() == 201 and again.json_at("missing") == gaps([(99_328, 1_024)])
    expect health_status() == 503
    done = upload(again.text_at("id"), 99_328, file[99_328..][..1_024])
    expect done.text_at("status") == "released" and health_status() == 200
  })
}

test "a server that can't save what it finds by searching again is unhealthy" {
  with_server(() => {
    id = declare("shed.txt", four_lines).text_at("id")
    _ = deliver("hut.txt", three_lines)
    set_disk_fault(:full)
    expect declare("shed.txt", four_lines, ["hut.txt"]).status() == 507 and health_status() == 503
    set_disk_fault(:ok)
    expect missing(id) == gaps([(0, 64)]) and health_status() == 503
    expect send_pack(id, record(0, lines([1]))).status() == 200 and health_status() == 200
  })
}

const contact = ("2040-06-21T10:00:00Z", 600)

fn drop_link_in_declaration() {
  body = declaration("shed.txt", three_lines)
  _ = write("link", station_head("POST /revisions", body.size) + body[..body.size / 2], 1s)
  close("link")
}

test "a change that's refused or cut off leaves the server healthy" {
  with_server(() => {
    id = deliver("hut.txt", three_lines)
    in_15s = declare("hut.txt", three_lines, in_blocks_of: 15)
    expect in_15s.status() == 400 and health_status() == 200
    good = declaration("hut.txt", three_lines)
    expect engineer().post("/revisions", good).status() == 403 and health_status() == 200
    expect withdraw(id).status() == 409 and health_status() == 200
    expect set_contacts([contact, contact]).status() == 400 and health_status() == 200
    drop_link_in_declaration()
    expect health_status() == 200
  })
}

test "uploads at the same time don't hide that the disk has begun to fail" {
  with_server(() => {
    id = declare("hut.txt", three_lines).text_at("id")
    set_disk_fault(:error_after(1), optional: true)
    statuses = simulate(only: [], () => {
      tasks.map_index(3, i => upload(id, 16 * i, three_lines[16 * i..][..16]).status())
    })

    expect health_status() == if statuses == [200, 200, 200] { 200 } else { 503 }
  })
}

test "changes of other kinds at the same time don't hide that the disk has begun to fail" {
  with_server(() => {
    set_disk_fault(:error_after(1), optional: true)
    statuses = simulate(only: [], () => {
      tasks.all(
        () => declare("hut.txt", three_lines).status(),
        () => set_contacts([contact]).status(),
        () => engineer().put("/urgent/hut.txt", "").status(),
      )
    })

    expect health_status() == if statuses == (201, 204, 204) { 200 } else { 503 }
  })
}

// ## Hung disks and time limits

// Sends the first of two bytes, and leaves the link open.
fn begin_upload(id: Str, at: Int, first: [u8]) {
  head = station_head("PUT /revisions/{id}/bytes/{at}", 2)
  _ = write_bytes("link", concat([head, first]), 0s)
}

// Sends all but the last two bytes of a file, and leaves them where only the disk has them.
fn put_on_disk(file: [u8]) -> Text {
  id = send_panel(file, file.size - 2)
  wait(9h)
  start([])
  id
}

test "a server whose disk hangs as it reads for an upload is unhealthy" {
  sim.allow_panics(2)  // The store stops a read that takes too long with a panic.
  has_saved_some = each(false, true)
  with_server(() => {
    file = random_bytes(200, seed: 1)
    id = put_on_disk(file)
    begin_upload(id, 198, if has_saved_some { file[198..199] } else { "" })
    wait(1s)
    set_disk_fault(:stalled("data/store"))
    _ = write_bytes("link", file[uploaded(id)..], 1m)
    set_disk_fault(:ok)
    wait(1s)
    expect uploaded(id) < 200 and health_status() == 503
    expect upload(id, 0, file).text_at("status") == "released" and health_status() == 200
  })
}

test "a server whose disk hangs as it reads for a declaration or a withdrawal is unhealthy" {
  is_withdrawal = each(false, true)
  with_server(() => {
    file = random_bytes(200, seed: 1)
    id = put_on_disk(file)
    body = declaration("other.dxf", file, ["panel.dxf"])
    request = if is_withdrawal {
      station_head("DELETE /revisions/{id}", 0)
    } else {
      station_head("POST /revisions", body.size) + body
    }

    set_disk_fault(:stalled("data/store"))
    _ = write("link", request, 70s)
    set_disk_fault(:ok)
    expect write("link", "", 1s)[0].status() == if is_withdrawal { 503 } else { 504 }
    expect health_status() == 503
    expect upload(id, 0, file).text_at("status") == "released" and health_status() == 200
  })
}

test "a download that a hung disk stops isn't a failed save" {
  with_server(() => {
    file = random_bytes(200, seed: 1)
    id = put_on_disk(file)
    _ = upload(id, 0, file)
    start([])
    set_disk_fault(:stalled("data/store"))
    (reply, _) = tasks.all(
      () => download(id),
      () => {
        wait(40s)
        set_disk_fault(:ok)
      },
    )
    expect reply.status() == 503 and health_status() == 200
  })
}

test "a change that's still waiting for the disk isn't a failed save, but the log warns of it" {
  with_server(() => {
    id = declare("hut.txt", three_lines).text_at("id")
    since = checkpoint()
    set_disk_fault(:slow(2m))
    patient = electrician().with_timeout(10m)
    (reply, _) = tasks.all(
      () => send_pack(id, record(0, lines([1])), patient),
      () => {
        _ = tasks.sleep(40s)  // `wait` would also wait for the disk.
        expect anonymous().get("/healthz").status() == 200
        set_disk_fault(:ok)
      },
    )
    expect reply.status() == 200 and since.was_logged("WARNING: a sync still hasn't finished")
  })
}

// Work takes no time in a scene, so this stands for a search that uses all of a request's.
fn write_late(caller: Engineer, request: Request) -> Response {
  _ = tasks.sleep(1m)
  write_change(request, caller.user, (state, tx) => {
    state.urgent.put("hut.txt", UrgentMark { by: tx.user_id, at: tx.now })
    http.empty(204)
  })
}

fn serve_late_writes() {
  tokens = access.Tokens.from_settings()
  with Health = Findings(), saved_state.Store = saved_state_disk.open(database) {
    http.serve(
      "127.0.0.1",
      8090,
      http.Config { time_limit: 25s },
      request => tokens.sign_in(request),
      answer_failure,
      router => {
        router.write("PUT /late", write_late)
        router.health("/healthz", is_good)
      },
      store: database.upkeep(),
    )
  }
}

fn late_main() -> u8 {
  serve_late_writes() catch _ { return 1 }
  0
}

test "a request that uses up its own time leaves the server healthy" {
  scenarios.run(late_main, settings: clients.tokens.map(it => it[..]), () => {
    expect engineer().put("/late", "").status() == 503 and health_status() == 200
  })
}

test "waiting behind changes that get through isn't a stall" {
  began = Clock.monotonic()
  var busy = Findings()
  busy.note_progress(began - 1h)
  expect busy.stalled_for(began, began + 30s) == 30s
  busy.note_progress(began + 24s)
  expect busy.stalled_for(began, began + 30s) == 6s
}

// ## Any run of steps

type Step =
  // What happens to the server.
  | fill_disk
  | break_disk
  | mend_disk
  | restart
  | let_upkeep_run
  // Requests that use panel.dxf, which may be damaged.
  | download
  | revise
  | declare_related
  | upload
  | upload_and_hang_up
  | upload_again
  | upload_nothing
  | upload_last_byte
  | upload_the_rest
  | upload_the_rest_and_hang_up
  | pack
  | long_pack
  | pack_the_rest
  | pack_the_rest_and_hang_up
  | withdraw
  // Other changes.
  | declare
  | declare_and_hang_up
  | search_again
  | withdraw_another
  | set_timetable
  | mark
  | unmark
  // A client's mistakes, and links that drop.
  | upload_wrong_bytes
  | upload_too_much
  | upload_to_unknown
  | silent_link
  | pack_an_empty_record
  | pack_too_much
  | bad_declaration
  | cut_off_declaration
  | withdraw_released
  | bad_timetable
  | wrong_side
  | reuse_key

type Steps = List<Step> where it.size <= 5

// Sends a body in two chunks, so that one has been saved by the time that the file is checked.
fn put_in_two_chunks(path: Str, body: [u8], split_at: Size, waits_for_reply: Bool) {
  _ = write_bytes("link", concat([station_head("PUT {path}", body.size), body[..split_at]]), 1s)
  _ = write_bytes("link", body[split_at..], if waits_for_reply { 1s } else { 0s })
  hang_up()
}

fn hang_up() {
  close("link")
  wait(1s)
}

// `id` and `file` are those of panel.dxf, and its uploads go on from `at`.
fn take_step(step: Step, id: Str, file: [u8], at: Int) {
  (rest, last) = (file[at..], file.size - 1)
  match step {
    :fill_disk => set_disk_fault(:full, optional: true)
    :break_disk => set_disk_fault(:error, optional: true)
    :mend_disk | :restart => {
      set_disk_fault(:ok)
      wait(1m)
      if step is :restart { start([]) }
    }
    :let_upkeep_run => run_upkeep()

    :download => {
      for reply in [download(id), engineer().get("/files/panel.dxf")] {
        expect reply.status() != 200 or reply.bytes() == file
      }
    }
    :revise => _ = declare("panel.dxf", concat([file, lines([1])]))
    :declare_related => _ = declare("other.dxf", lines([1]), ["panel.dxf"])
    :upload => _ = upload(id, at, rest[..1])
    :upload_and_hang_up => {
      begin_upload(id, at, rest[..1])
      hang_up()
    }
    :upload_again => _ = upload(id, 0, file[..at])
    :upload_nothing => _ = upload(id, at, "")
    :upload_last_byte => _ = (upload(id, at, file[at..last]), upload(id, last, file[last..]))
    :upload_the_rest | :upload_the_rest_and_hang_up => {
      path = "/revisions/{id}/bytes/{at}"
      put_in_two_chunks(path, rest, rest.size - 1, waits_for_reply: step is :upload_the_rest)
    }
    :pack => _ = send_pack(id, record(at, rest[..1]))
    // This takes more than one change.
    :long_pack => {
      records = List.filled_by(300, i => record(at + i, rest[i..][..1]))
      _ = send_pack(id, records.flat_map(it => it))
    }
    :pack_the_rest => _ = send_pack(id, record(at, rest))
    :pack_the_rest_and_hang_up => {
      put_in_two_chunks("/revisions/{id}/pack", record(at, rest), 20, waits_for_reply: false)
    }
    :withdraw => _ = withdraw(id)

    :declare => _ = declare("{checkpoint().at}.txt", three_lines)
    :declare_and_hang_up => {
      body = declaration("{checkpoint().at}.txt", three_lines)
      _ = write("link", station_head("POST /revisions", body.size) + body, 0s)
      hang_up()
    }
    :search_again => _ = declare("shed.txt", four_lines, ["hut.txt"])
    :withdraw_another => _ = withdraw(newest("mast.txt") else "unknown")
    :set_timetable => _ = set_contacts([contact])
    :mark => _ = engineer().put("/urgent/{checkpoint().at}.txt", "")
    :unmark => _ = engineer().delete("/urgent/hut.txt")

    :upload_wrong_bytes => _ = upload(id, at, file[..rest.size])
    :upload_too_much => _ = upload(id, at, file)
    :upload_to_unknown => _ = upload("unknown", 0, file)
    :silent_link => {
      begin_upload(id, at, "")
      wait(2m)
      hang_up()
    }
    :pack_an_empty_record => _ = send_pack(id, record(at, ""))
    :pack_too_much => _ = send_pack(id, record(at, file))
    :bad_declaration => _ = declare("hut.txt", three_lines, described: four_lines)
    :cut_off_declaration => drop_link_in_declaration()
    :withdraw_released => _ = withdraw(newest("hut.txt") else "unknown")
    :bad_timetable => _ = set_contacts([contact, contact])
    :wrong_side => _ = electrician().put("/urgent/hut.txt", "")
    :reuse_key => {
      careless = engineer().with_header("idempotency-key", "always-the-same")
      _ = (careless.put("/urgent/a", ""), careless.put("/urgent/b", ""))
    }
  }
}

fn newest(name: Str) -> Text? { ids_in(electrician().get("/revisions?name={name}")).first() }

// These go by the log, since a reply doesn't always say why it failed, or arrive.
fn has_logged_damage(since: Checkpoint) -> Bool { since.was_logged("table is damaged") }

fn has_failed_change(since: Checkpoint) -> Bool {
  since.log_lines().any(line => line.contains("http: 50") and not line.contains("(GET /"))
}

// After each step, the server is healthy just if it has met no damage and is saving changes.
fn expect_honest_health(steps: [Step], is_released: Bool = false, is_damaged: Bool = false) {
  if is_damaged { sim.allow_panics(20) }
  file = random_bytes(3_000, seed: 1)
  with_server(() => {
    id = send_panel(file, if is_released { file.size } else { 100 })
    for name in ["shed.txt", "mast.txt"] { _ = declare(name, four_lines) }
    _ = (deliver("hut.txt", three_lines), engineer().put("/urgent/hut.txt", ""))
    if is_damaged { damage(file, 50) }

    var started = checkpoint(), is_saving = true, has_disk_failed = false
    for step in steps {
      (since, before) = (checkpoint(), uploaded_by_id())
      sent = before.get(id) else 100                         // It may have been withdrawn.
      take_step(step, id, file, min(sent, file.size - 300))  // A long pack needs that many.
      has_stored = uploaded_by_id().any((revision, bytes) => bytes > (before.get(revision) else 0))
      if step is :restart { started = checkpoint() }
      if step is :restart or has_stored { is_saving = true }
      if step is :fill_disk | :break_disk { has_disk_failed = true }

      // Until the disk has failed, nothing that a client does counts, whatever status it gets.
      if has_disk_failed and has_failed_change(since) { is_saving = false }
      if steps == [Step.let_upkeep_run] { expect has_logged_damage(started) == is_damaged }

      status = health_status()
      if is_damaged { wait(10s) }  // An idle store takes some seconds to log what a request met.
      expect status == if is_saving and not has_logged_damage(started) { 200 } else { 503 }
    }

    set_disk_fault(:ok)
  })
}

test "any request or upkeep that meets damage makes the server unhealthy, and no other does" {
  set_time_limit(5m)
  expect_honest_health([each(Step.all)], each(true, false), each(true, false))
}

test "damage that a request meets counts before the store has logged it" {
  expect_honest_health([:mend_disk, :declare_related], is_damaged: true)
}

test "a server is unhealthy from when it meets damage until it's started again" (
  steps: Steps,
  is_released: Bool,
  is_damaged: Bool,
) {
  set_time_limit(5m)
  expect_honest_health(steps, is_released, is_damaged)
}

test "only a change that can't be saved makes the server unhealthy, and only an upload mends that" {
  set_time_limit(5m)
  (fault, step) = (each(Step.fill_disk, Step.break_disk), each(Step.all))
  expect_honest_health([step, fault, step, :upload, :mend_disk, step])
}

test "a server is unhealthy from when it can't save a change until it saves an upload or restarts" (
  before: Steps,
  first: Step,
  after: Steps,
) {
  set_time_limit(5m)
  expect_honest_health(before + [Step.fill_disk, first, Step.pack] + after)
}
