// A withdrawn clip is held for a time, in which its host and support can still find and restore it.
// So are a clip's earlier times, if a correction cut footage out of it, though they aren't
// restored.
import error
import json { Json }
import server/http { Request, Response }
import server/verbs { Verbs }
import ./access { Insider, Support }
import ./clips { ClipView, Search }
import ./paging { Page }
import ./playback { FootageView, PlaylistView }
import ./playlist { Piece }
import ./state { Hold, State, database }

pub fn add_routes(edit router: http.Router<Text>) {
  router.read("GET /withdrawn", list_for_product)
  router.read("GET /streams/:id/withdrawn", list_for_stream)
  router.read("GET /withdrawn/:id", show)
  router.write("POST /clips/:id/restore", restore)
}

data HoldView is Json {
  clip: ClipView,
  withdrawn_at: Moment,
  held_until: Moment,
  taken_down: Bool,
  corrected_clip: Text?,
}

fn view(state: State, id: Str, hold: Hold) -> HoldView {
  HoldView {
    clip: clips.view(state, id, hold.clip),
    withdrawn_at: hold.withdrawn_at,
    held_until: hold.held_until,
    taken_down: hold.is_taken_down,
    corrected_clip: hold.corrected_clip,
  }
}

fn list_item(state: State, id: Str, hold: Hold, now: Moment) -> HoldView? {
  if hold.is_over(now) { none } else { view(state, id, hold) }
}

fn list_for_product(_: Support, request: Request, search: Search) -> Page<HoldView> {
  now = Clock.now()
  database.read(request, state => {
    latest_first = state.holds.all_by(it => it.product).under(search.product).reversed()
    paging.reply(
      latest_first.page(search.from, search.limit, (id, hold) => list_item(state, id, hold, now))
    )
  })
}

fn list_for_stream(
  insider: Insider,
  request: Request,
  id: Str,
  wanted: paging.Wanted,
) -> Page<HoldView> {
  now = Clock.now()
  database.read(request, state => {
    _ = insider.stream(state, id)
    latest_first = state.holds.all_by(it => it.stream).under(id).reversed()
    paging.reply(
      latest_first.page(wanted.from, wanted.limit, (key, hold) => list_item(state, key, hold, now))
    )
  })
}

data Replay is Json {
  clip: ClipView,
  withdrawn_at: Moment,
  held_until: Moment,
  taken_down: Bool,
  corrected_clip: Text?,
  playlist: PlaylistView,
  footage: List<FootageView>,
}

fn show(insider: Insider, request: Request, id: Str) -> Response {
  now = Clock.now()
  database.read(request, state => {
    hold = error.found(state.held(id, now))
    _ = insider.stream(state, hold.clip.stream)
    replay(state, id, hold)
  })
}

fn replay(state: State, id: Str, hold: Hold) -> Response {
  claim any sent: Replay {
    playback.sends(result, sent)
      and playback.is_playlist_for(
        sent.playlist,
        state,
        hold.as_withdrawn(),
        "/streams/{hold.clip.stream}",
      )
      and playback.lists_footage(
        sent.footage,
        state,
        hold.as_withdrawn(),
        "/streams/{hold.clip.stream}",
      )
  }

  HoldView { clip, withdrawn_at, held_until, taken_down, corrected_clip } = view(state, id, hold)
  path = "/streams/{hold.clip.stream}"
  http.json_of(200, Replay {
    clip,
    withdrawn_at,
    held_until,
    taken_down,
    corrected_clip,
    playlist: playback.playlist_for(state, hold.as_withdrawn(), path),
    footage: playback.list_footage(state, hold.as_withdrawn(), path),
  })
}

// A held clip plays and lists just the footage that `State.rules` preserves.
pub proof fn plays_its_footage(state: State, hold: Hold, piece: Piece) {
  claim hold.as_withdrawn().span == hold.clip.span
  claim playback.is_footage(state, hold.as_withdrawn(), piece)
    == (state.held_footage_of(hold, piece.id) is some(segment)
      and segment.encoder == piece.encoder
      and segment.span == piece.span)
}

// Live clips are listed by their ids, so it gets its old place back.
fn restore(insider: Insider, request: Request, id: Str) -> Response {
  database.write(request, insider.caller, (state, tx) => {
    hold = error.found(state.held(id, tx.now))
    access.require_restorer(state, tx, hold)
    if hold.corrected_clip is not none {
      fail error.conflict(
        "these are a clip's earlier times, so correct that clip",
        code: "corrected",
      )
    }

    state.restore(id, hold)
    http.json_of(200, clips.view(state, id, hold.clip))
  })
}
