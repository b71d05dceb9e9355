// Fills the built server's memory, which a simulation can't do, and checks that a clip can still be
// disputed and withdrawn, and that its footage is freed once its hold is over.
import exec
import json
import tasks
import web
import ./support/server { Created }

const segment_count = 250

// Adds streams until they're refused for lack of room.
fn fill(host: web.Client) {
  request = web.Request {
    method: "POST",
    body: :json(json.object().put("title", "🍵".repeat(200)).finish()),
  }

  for _ in 0..1_000 {
    statuses = tasks.map_index(100, max_tasks: 32, _ => host.send("/streams", request).status())
    if statuses.all(status => status == some(507)) { return }
  }

  panic("the memory never filled")
}

fn main() {
  process = server.start(retention: "1s", hold: "5s", memory: "96M")
  (host, support) = (server.hire("ann", "host"), server.hire("sue", "support"))
  stream = server.new_stream(host)
  encoder = server.encoder(host, stream, "main")
  (disputed, plain) =
    (server.mark(host, stream, 0, 1), server.mark(host, stream, 0, segment_count + 1))
  for at in 0..segment_count {
    if server.upload(encoder, at, at + 1, "video") != some(201) { panic("an upload failed") }
  }

  _ = tasks.sleep(3s)  // so that the footage is past its time, and only the clips keep it
  fill(host)

  // `request` and `post` fail unless they get a 2xx status.
  dispute = support.post_json<Created>("/clips/{disputed}/disputes", `{"reason":"a"}`).id
  _ = host.request("/clips/{disputed}", web.Request { method: "DELETE" })
  _ = host.request("/clips/{plain}", web.Request { method: "DELETE" })
  server.await_footage(host, stream, covered_ms: 1, limit: 30s)

  fill(host)
  _ = support.post("/disputes/{dispute}/close", :json(`{"outcome":"a"}`))
  server.await_footage(host, stream, covered_ms: 0, limit: 30s)
  _ = exec.stop(process, :term, 10s)
}
