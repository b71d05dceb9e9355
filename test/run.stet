// A check of the built server, for what a simulation can't show: real sockets, files and time, and
// a segment of the largest size.
import exec
import unix
import ./support/server

const max_segment_bytes = 64 << 20

fn main() {
  var process = server.start(retention: "1h")
  host = server.hire("ann", "host")
  stream = server.new_stream(host)
  (main_encoder, spare) =
    (server.encoder(host, stream, "main"), server.encoder(host, stream, "spare"))
  largest = List.filled_by(max_segment_bytes, at => u8(at % 251))
  if server.upload(main_encoder, 0, 10, largest) != some(201) { panic("the largest was refused") }
  if server.upload(spare, 0, 10, largest + [0]) != some(413) { panic("too large wasn't refused") }

  // The segment is really on the disk, and one that arrives from now on soon expires.
  _ = exec.stop(process, :kill, 0s)
  process = server.start(retention: "1s")
  clip = server.mark(host, stream, 0, 20)
  for start in [10, 20] {
    if server.upload(spare, start, start + 10, "video") != some(201) { panic("an upload failed") }
  }

  server.await_footage(host, stream, covered_ms: 20, limit: 30s)
  [first, second] =
    server.playlist(server.guest(), "/clips/{clip}").segments else panic("the playlist is wrong")
  if server.video(clip, first) != largest { panic("the largest segment came back changed") }
  if server.video(clip, second) != "video".bytes { panic("the kept segment came back changed") }

  // On Windows, :term is a kill.
  stopped = exec.stop(process, :term, 10s)
  if stopped is not :exited(0) and Process.system() is not :windows {
    panic("the server didn't stop cleanly")
  }
}
