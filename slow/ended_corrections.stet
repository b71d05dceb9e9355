// Lets 2,000 held corrections of a day-long live clip end, and checks that another host's footage
// goes at its usual pace. It runs for over a minute. Set PROGRAM, PORT and URL, and DATA to an
// empty folder.
import exec
import tasks
import web
import ../test/support/server

const hour = 3_600_000
const day = 24 * hour
const corrections = 2_000

// Returns a stream that both encoders have sent up to `end_ms`, and a clip of all that.
fn record(host: web.Client, end_ms: Int) -> (Text, Text) {
  stream = server.new_stream(host)
  clip = server.mark(host, stream, 0, end_ms)
  for name in ["main", "spare"] {
    encoder = server.encoder(host, stream, name)
    _ = tasks.map_index(end_ms / 4_000, max_tasks: 32, at => {
      status = server.upload(encoder, 4_000 * at, 4_000 * (at + 1), "video")
      if status != some(201) { panic("an upload failed") }
    })
  }

  (stream, clip)
}

fn main() {
  process = server.start(retention: "1s", hold: "20s")
  (ann, bo) = (server.hire("ann", "host"), server.hire("bo", "host"))
  (live, clip) = record(ann, day)
  for moves_on in [false, true] {
    (freed, withdrawn) = record(bo, hour)
    _ = tasks.sleep(3s)
    for at in 1..=corrections {
      server.correct(ann, clip, if moves_on { 4_000 * at } else { 4_000 }, day)
      if not moves_on or at == corrections { server.correct(ann, clip, 0, day) }
    }

    _ = bo.request("/clips/{withdrawn}", web.Request { method: "DELETE" })
    _ = tasks.sleep(20s)
    ended = Clock.monotonic()
    server.await_footage(bo, freed, covered_ms: 0, limit: 20s)
    Console.print("deletion: {Clock.monotonic() - ended}")
    if server.preview(ann, live, day).covered_ms != day { panic("the live clip lost footage") }
  }

  _ = exec.stop(process, :term, 30s)
}
