// Hosts mark the stretch in which a product was shown, and anyone can play it.
import error
import json { Json }
import settings
import server/http { Anyone, Created, Reply, Request, Response }
import server/saved_state { Tx }
import server/verbs { Verbs }
import ./access { Host, Insider }
import ./expiry { Retention }
import ./paging { Page, PageSize }
import ./playback { PlaylistView }
import ./state { Clip, HoldKind, Product, State, Stretch, database, is_cut }
import ./timeline { Millis, Span, requested_span }

pub fn add_routes(edit router: http.Router<Text>) {
  router.write("POST /streams/:id/clips", mark)
  router.read("GET /streams/:id/clips", list_for_stream)
  router.write("PUT /clips/:id/times", correct)
  router.write("DELETE /clips/:id", withdraw)
  router.read("GET /clips", list_for_product)
  router.read("GET /clips/:id", show)
  router.stream("GET /clips/:id/segments/:segment", download)
}

pub data ClipView is Json {
  id: Text,
  product: Text,
  host: Text,
  stream: Text,
  start_ms: Int,
  end_ms: Int,
}

pub fn view(state: State, id: Str, clip: Clip) -> ClipView {
  ClipView {
    id,
    product: clip.product,
    host: state.host_of(clip.stream),
    stream: clip.stream,
    start_ms: clip.span.start,
    end_ms: clip.span.end,
  }
}

data Mark is Json { product: Product, start_ms: Millis, end_ms: Millis }

fn mark(host: Host, request: Request, id: Str, new: Mark) -> Response {
  span = requested_span(new.start_ms, new.end_ms)
  database.write(request, host.caller, (state, tx) => {
    clip = Clip { stream: id, product: new.product, span }
    access.require_publisher(state, tx, clip)
    clip_id = tx.new_id()
    if state.holds.has(clip_id) { panic("ids are never used twice") }
    state.clips.insert(clip_id, clip)
    Created(view(state, clip_id, clip)).respond()
  })
}

data Times is Json { start_ms: Millis, end_ms: Millis }

fn correct(host: Host, request: Request, id: Str, times: Times) -> Response {
  span = requested_span(times.start_ms, times.end_ms)
  retention = settings.Given<Retention>.get()
  database.write(request, host.caller, (state, tx) => {
    clip = error.found(state.clips.get(id))
    access.require_corrector(state, tx, clip, span)
    set_times(edit state, edit tx, id, clip, span, retention.hold)
    http.json_of(200, view(state, id, Clip { ..clip, span }))
  })
}

// Footage that shoppers lose is held, or a host could destroy a pitch by moving its clip off it.
// If they lose none, the clip still needs all that it kept, so there's nothing to release either.
fn set_times(edit state: State, edit tx: Tx, id: Str, clip: Clip, span: Span, period: Duration) {
  claim state.clips.row(id) == some(Clip { ..clip, span })
  claim every segment_id: Text {
    if period > 0s
        and (old state).has_tracks_apart()
        and (old state).has_valid_counts()
        and (old state).segments.row(segment_id) is some(segment)
        and is_cut(segment, clip, span) {
      any hold_id: Text {
        state.holds.row(hold_id) is some(held)
          and held.clip == clip
          and not held.is_restored
          and held.held_until == tx.now + period
          and state.held_footage_of(held, segment_id) is not none
      }
    }
  }

  if state.cuts_footage(clip, span) {
    hold_id = tx.new_id()
    if state.clips.has(hold_id) { panic("ids are never used twice") }
    hold_or_release(edit state, edit tx, hold_id, clip, :correction(id), period)
  }

  state.clips.put(id, Clip { ..clip, span })
}

fn withdraw(insider: Insider, request: Request, id: Str) -> Response {
  retention = settings.Given<Retention>.get()
  database.write(request, insider.caller, (state, tx) => {
    tx.allow_when_full()  // It adds rows, but its footage can only be freed this way.
    clip = error.found(state.clips.get(id))
    access.require_own_stream_or_support(state, tx, clip.stream)
    state.clips.remove(id)
    kind: HoldKind = if access.takes_down(tx) { :takedown } else { :withdrawal }
    hold_or_release(edit state, edit tx, id, clip, kind, retention.hold)
    http.empty(204)
  })
}

fn hold_or_release(
  edit state: State,
  edit tx: Tx,
  id: Str,
  clip: Clip,
  kind: HoldKind,
  period: Duration,
) {
  if period == 0s {
    expiry.release(edit state, tx, clip.stream, clip.span)
  } else {
    state.begin_hold(edit tx, id, clip, kind, period)
  }
}

fn list_for_stream(
  insider: Insider,
  request: Request,
  id: Str,
  wanted: paging.Wanted,
) -> Page<ClipView> {
  database.read(request, state => {
    _ = insider.stream(state, id)
    newest_first = state.clips.all_with_key(it => it.stream, id).reversed()
    paging.reply(
      newest_first.page(wanted.from, wanted.limit, (key, clip) => view(state, key, clip))
    )
  })
}

pub data Search is http.Query { product: Product, from: Text = "", limit: PageSize = 50 }

fn list_for_product(_: Anyone, request: Request, search: Search) -> Page<ClipView> {
  database.read(request, state => {
    newest_first = state.clips.all_with_key(it => it.product, search.product).reversed()
    paging.reply(newest_first.page(search.from, search.limit, (id, clip) => view(state, id, clip)))
  })
}

data Replay is Json { clip: ClipView, playlist: PlaylistView }

// The playlist is built on each request, so a segment that arrives late still fills its gap. It
// can be megabytes long, so it's encoded inside the read, where that holds up no other request.
fn show(_: Anyone, request: Request, id: Str) -> Response {
  database.read(request, state => replay(state, id))
}

fn replay(state: State, id: Str) -> Response {
  claim fails == (state.clips.row(id) is none)
  claim if succeeds and state.clips.row(id) is some(clip) {
    any sent: Replay {
      playback.sends(result, sent)
        and playback.is_playlist_for(
          sent.playlist,
          state,
          Stretch { stream: clip.stream, span: clip.span },
          "/clips/{id}",
        )
    }
  }

  clip = error.found(state.clips.get(id))
  http.json_of(200, Replay {
    clip: view(state, id, clip),
    playlist: playback.playlist_for(state, clip.stretch(), "/clips/{id}"),
  })
}

fn download(_: Anyone, edit out: http.Stream, request: Request, id: Str, segment: Str) {
  found = database.read(request, state => error.found(access.public_segment(state, id, segment)))
  playback.send_video(request, segment, found, edit out)
}
