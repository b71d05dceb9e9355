// Takes the largest stream that's allowed from upload to deletion, and prints how long each part
// took. It runs for minutes. Set PROGRAM, PORT and URL, and DATA to an empty folder.
import exec
import tasks
import web
import ../test/support/server { Created }

const segments_per_encoder = 100_000
const clips_per_stream = 2_000
const held_corrections = 2_000
const length = 2_000 * segments_per_encoder

fn timed<E>(name: Str, work: fn() fails E) {
  started = Clock.monotonic()
  work()
  Console.print("{name}: {Clock.monotonic() - started}")
}

fn expect_whole(playlist: server.Playlist) {
  if playlist.covered_ms != length or playlist.switches != 0 { panic("the playlist is wrong") }
}

fn main() {
  process = server.start(retention: "1s", hold: "30s")
  (host, support) = (server.hire("ann", "host"), server.hire("sue", "support"))
  stream = server.new_stream(host)
  encoders = [server.encoder(host, stream, "main"), server.encoder(host, stream, "spare")]

  // The stream has as many clips as it may, and only the last needs all of its footage.
  moved = server.mark(host, stream, 0, 1)
  for _ in 2..clips_per_stream { _ = server.mark(host, stream, 2 * length, 2 * length + 1) }
  clip = server.mark(host, stream, 0, length)

  // The spare is a second behind, so the two share no boundary.
  timed("upload", () => {
    _ = tasks.map_index(2 * segments_per_encoder, max_tasks: 32, i => {
      status = server.upload(encoders[i % 2], 1_000 * i, 1_000 * i + 2_000, "video")
      if status != some(201) { panic("an upload failed") }
    })
  })

  if server.upload(encoders[0], length, length + 1, "video") != some(409) { panic("no limit") }

  timed("correction that cuts nothing", () => server.correct(host, clip, 0, (1 << 53) - 1))
  timed("correction that cuts it all", () => server.correct(host, clip, 2 * length, 3 * length))
  server.correct(host, clip, 0, length)

  dispute = support.post_json<Created>("/clips/{clip}/disputes", `{"reason":"a"}`).id
  timed("clip", () => expect_whole(server.playlist(server.guest(), "/clips/{clip}")))
  timed("dispute", () => expect_whole(server.playlist(support, "/disputes/{dispute}")))
  if server.footage(support, "/disputes/{dispute}").size != 2 * segments_per_encoder {
    panic("the dispute's footage is wrong")
  }

  // The correction that has everything comes last, so that each segment is tried against them all.
  for at in 1..held_corrections - 1 {
    server.correct(host, moved, at % 2 * 4_000, at % 2 * 4_000 + 1)
  }

  server.correct(host, moved, 0, length)
  server.correct(host, moved, 2 * length, 3 * length)
  second = support.post_json<Created>("/clips/{moved}/disputes", `{"reason":"a"}`).id
  timed("earlier footage", () => {
    if server.earlier_footage(support, second).size != 2 * segments_per_encoder {
      panic("the dispute's earlier footage is wrong")
    }
  })

  _ = support.post("/disputes/{second}/close", :json(`{"outcome":"a"}`))
  timed("preview", () => expect_whole(server.preview(host, stream, length)))

  _ = host.request("/clips/{clip}", web.Request { method: "DELETE" })
  timed("held", () => expect_whole(server.playlist(host, "/withdrawn/{clip}")))
  if server.footage(host, "/withdrawn/{clip}").size != 2 * segments_per_encoder {
    panic("the held clip's footage is wrong")
  }

  _ = host.request("/clips/{clip}/restore", web.Request { method: "POST" })
  expect_whole(server.playlist(server.guest(), "/clips/{clip}"))

  timed("takedown", () => {
    _ = support.request("/clips/{clip}", web.Request { method: "DELETE" })
  })

  _ = support.post("/disputes/{dispute}/close", :json(`{"outcome":"a"}`))
  timed("deletion", () => server.await_footage(host, stream, covered_ms: 0, limit: 30m))
  _ = exec.stop(process, :term, 30s)
}
