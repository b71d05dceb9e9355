// The routes for a stream's footage.
import error
import json { Json }
import settings
import server/attachments { File }
import server/http { Created, Reply, Request, Response, SignedIn }
import server/rules
import server/saved_state { Tx }
import server/verbs { Verbs }
import ./access { Insider }
import ./expiry { Retention }
import ./playback { PlaylistView }
import ./state { Segment, State, Stretch, database, max_segment_ms }
import ./timeline { Millis, Span, requested_span }

const max_segment_bytes = 64 << 20

pub fn add_routes(edit router: http.Router<Text>) {
  uploads = http.Options {
    max_body: max_segment_bytes,
    stream_body: true,
    caller_kinds: ["encoder"],
  }

  router.with(uploads, group => group.write_stream("POST /segments", upload))
  router.read("GET /streams/:id/playlist", preview)
  router.stream("GET /streams/:id/segments/:segment", download)
}

data Times is http.Query { start_ms: Millis, end_ms: Millis }
data Saved is Json { id: Text, sha256: Text }

// The caller's key says which stream and which encoder this is.
fn upload(caller: SignedIn<Text>, edit out: http.Stream, request: Request, times: Times) {
  span = requested_span(times.start_ms, times.end_ms)
  if span.end - span.start > max_segment_ms {
    fail error.bad_request("a segment can't be longer than a minute", code: "too_long")
  }

  retention = settings.Given<Retention>.get()
  attachments.receive(
    request,
    // A stored reply would vouch for video that may since have been damaged or deleted.
    rules.caller(caller).ignore_idempotency_key(),
    database.upload_folder(),
    max_segment_bytes,
    edit out,
    database,
    (state, tx) => access.uploader(state, tx).host,
    (state, tx, file) => save(edit state, edit tx, span, file, retention),
  )
}

fn save(edit state: State, edit tx: Tx, span: Span, file: File, retention: Retention) -> Response {
  // An empty segment would count as coverage, and could displace the other encoder's real one.
  error.check(file.blob.size > 0, "a segment can't be empty")
  uploader = access.uploader(state, tx)
  if state.segments_in(uploader.stream, uploader.encoder, span).first() is some((id, earlier)) {
    // An encoder that got no reply sends the same segment again.
    if earlier.span == span and earlier.file.sha256 == file.sha256 {
      state.segments.put(id, Segment { ..earlier, file })  // The earlier copy may be damaged.
      return http.json_of(200, Saved { id, sha256: file.sha256 })
    }

    fail error.conflict("this encoder has already sent footage for that time", code: "overlap")
  }

  id = tx.new_id()
  state.upload_count += 1
  state.segments.insert(id, Segment {
    stream: uploader.stream,
    encoder: uploader.encoder,
    span,
    file,
    number: state.upload_count,
    host: uploader.host,
    received_at: tx.now,
    expires_at: tx.now + retention.period,
  })

  expiry.make_room(edit state, edit tx, uploader.host, file.blob.size)
  Created(Saved { id, sha256: file.sha256 }).respond()
}

// The playlist for any stretch of a stream, marked or not.
fn preview(insider: Insider, request: Request, id: Str, times: Times) -> Response {
  span = requested_span(times.start_ms, times.end_ms)
  database.read(request, state => {
    _ = insider.stream(state, id)
    play_stretch(state, id, span)
  })
}

fn play_stretch(state: State, stream: Str, span: Span) -> Response {
  claim any sent: PlaylistView {
    playback.sends(result, sent)
      and playback.is_playlist_for(sent, state, Stretch { stream, span }, "/streams/{stream}")
  }

  http.json_of(200, playback.playlist_for(state, Stretch { stream, span }, "/streams/{stream}"))
}

fn download(insider: Insider, edit out: http.Stream, request: Request, id: Str, segment: Str) {
  found = database.read(request, state => insider.segment(state, id, segment))
  playback.send_video(request, segment, found, edit out)
}
