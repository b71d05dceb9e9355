// Lets a day of one stream come due while the server is down, and checks that the same host's live
// uploads get through while it's deleted. It runs for minutes. Set PROGRAM, PORT and URL, and DATA
// to an empty folder.
import exec
import tasks
import ../test/support/server

const unmarked = 43_200
const marked = 10

fn main() {
  var process = server.start(retention: "1m")
  host = server.hire("ann", "host")
  (past, live) = (server.new_stream(host), server.new_stream(host))
  (recorder, encoder) = (server.encoder(host, past, "main"), server.encoder(host, live, "main"))
  clip = server.mark(host, past, 0, marked)
  _ = tasks.map_index(marked + unmarked, max_tasks: 32, at => {
    if server.upload(recorder, at, at + 1, "video") != some(201) { panic("an upload failed") }
  })

  if server.preview(host, past, 1 << 50).covered_ms != marked + unmarked {
    panic("this machine took longer than the retention to store the stream")
  }

  _ = exec.stop(process, :term, 30s)
  _ = tasks.sleep(1m)
  process = server.start(retention: "1h")

  restarted = Clock.monotonic()
  var at = 0, slowest = 0s
  while at % 25 != 0 or at == 0 or server.preview(host, past, 1 << 50).covered_ms > marked {
    started = Clock.monotonic()
    if server.upload(encoder, at, at + 1, "video") != some(201) { panic("a live upload failed") }
    slowest = max(slowest, Clock.monotonic() - started)
    if slowest >= 1s { panic("a live upload was held up") }
    if started - restarted > 10m { panic("footage didn't expire") }
    at += 1
    _ = tasks.sleep(200ms)
  }

  Console.print("deletion: {Clock.monotonic() - restarted}, slowest upload: {slowest}")
  kept = server.playlist(server.guest(), "/clips/{clip}").segments
  if kept.size != marked or kept.any(segment => server.video(clip, segment) != "video".bytes) {
    panic("the clip lost footage")
  }

  _ = exec.stop(process, :term, 30s)
}
