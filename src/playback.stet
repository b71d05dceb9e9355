// Turns stored segments into the playlists and the video that callers are sent.
import json { Json }
import server/attachments
import server/http
import ./playlist { Piece, Playlist }
import ./state { Segment, State, Stretch, database }
import ./timeline { Encoder, Millis, Span }

pub data SegmentView is Json { encoder: Encoder, start_ms: Int, end_ms: Int, url: Text }
pub data GapView is Json { start_ms: Int, end_ms: Int }

pub data PlaylistView is Json {
  covered_ms: Int,
  switches: Int,
  segments: List<SegmentView>,
  gaps: List<GapView>,
}

pub data FootageView {
  encoder: Encoder,
  start_ms: Int,
  end_ms: Int,
  received_at: Moment?,
  url: Text,
}

pub FootageView is Json { writes_null = true }

// Whether the piece is a stored segment that the stretch may be played from.
pub spec fn is_footage(state: State, stretch: Stretch, piece: Piece) -> Bool {
  state.segments.row(piece.id) is some(segment)
    and segment.stream == stretch.stream
    and segment.encoder == piece.encoder
    and segment.span == piece.span
    and playlist.shared_time(stretch.span, piece.span) > 0
    and if stretch.upload_count is some(count) { segment.number <= count }
}

spec fn is_playable(state: State, stretch: Stretch, pieces: [Piece]) -> Bool {
  playlist.plays_in_order(pieces) and every piece in pieces { is_footage(state, stretch, piece) }
}

// Rules 1 to 3 of NOTES.md, for the footage that's stored.
spec fn is_best(state: State, stretch: Stretch, built: Playlist) -> Bool {
  is_playable(state, stretch, built.pieces)
    and playlist.are_apart(built.gaps)
    and every moment: Millis {
      playlist.is_in_gap(built.gaps, moment)
        == (playlist.includes(stretch.span, moment)
          and not playlist.is_played(built.pieces, moment))
    }
    and every rival: List<Piece> {
      if state.has_tracks_apart() and is_playable(state, stretch, rival) {
        not playlist.is_better(stretch.span, none, rival, built.pieces)
      }
    }
}

spec fn describes(view: PlaylistView, window: Span, built: Playlist, path: Str) -> Bool {
  view.covered_ms == playlist.time_shown(window, built.pieces)
    and view.switches == playlist.switches_after(none, built.pieces)
    and view.segments.size == built.pieces.size
    and every at, piece in built.pieces {
      view.segments[at].encoder == piece.encoder
        and view.segments[at].start_ms == piece.span.start
        and view.segments[at].end_ms == piece.span.end
        and view.segments[at].url == path + "/segments/" + piece.id
    }
    and view.gaps.size == built.gaps.size
    and every at, gap in built.gaps {
      view.gaps[at].start_ms == gap.start and view.gaps[at].end_ms == gap.end
    }
}

pub spec fn is_playlist_for(view: PlaylistView, state: State, stretch: Stretch, path: Str) -> Bool {
  any built: Playlist {
    is_best(state, stretch, built) and describes(view, stretch.span, built, path)
  }
}

pub spec fn sends<T: Json>(response: http.Response, value: T) -> Bool {
  response.status == 200 and response.bytes() is some(body) and json.spells(body, value)
}

// Each segment's address is under `path`, whose route decides who may fetch it.
pub fn playlist_for(state: State, stretch: Stretch, path: Str) -> PlaylistView {
  claim is_playlist_for(result, state, stretch, path)

  offered = footage(state, stretch)
  built = playlist.build(stretch.span, offered)
  prove every rival: List<Piece> {
    if state.has_tracks_apart() and is_playable(state, stretch, rival) {
      playlist.is_playlist_from(offered, stretch.span, rival)
    }
  }

  prove is_best(state, stretch, built)
  view(stretch.span, built, path)
}

fn footage(state: State, stretch: Stretch) -> List<Piece> {
  claim every piece in result { is_footage(state, stretch, piece) }
  claim every piece: Piece {
    if state.has_tracks_apart() and is_footage(state, stretch, piece) { result.has(piece) }
  }

  rows = state.segments_in(stretch.stream, :main, stretch.span)
    + state.segments_in(stretch.stream, :spare, stretch.span)
  rows.filter_map(((id, segment)) => {
    if not stretch.covers(segment) { return none }
    Piece { id, encoder: segment.encoder, span: segment.span }
  })
}

fn view(window: Span, built: Playlist, path: Str) -> PlaylistView {
  claim describes(result, window, built, path)

  PlaylistView {
    covered_ms: playlist.coverage(window, built.pieces),
    switches: playlist.switch_count(built.pieces),
    segments: built.pieces.map(piece => SegmentView {
      encoder: piece.encoder,
      start_ms: piece.span.start,
      end_ms: piece.span.end,
      url: "{path}/segments/{piece.id}",
    }),
    gaps: built.gaps.map(gap => GapView { start_ms: gap.start, end_ms: gap.end }),
  }
}

spec fn stands_for(item: FootageView, state: State, piece: Piece, path: Str) -> Bool {
  item.encoder == piece.encoder
    and item.start_ms == piece.span.start
    and item.end_ms == piece.span.end
    and item.url == path + "/segments/" + piece.id
    and state.segments.row(piece.id) is some(segment)
    and item.received_at == segment.received_at
}

// Whether the items are the stretch's footage, with none missing and none added.
pub spec fn lists_footage(items: [FootageView], state: State, stretch: Stretch, path: Str) -> Bool {
  any pieces: List<Piece> {
    items.size == pieces.size
      and every at, piece in pieces {
        is_footage(state, stretch, piece) and stands_for(items[at], state, piece, path)
      }
      and every piece: Piece {
        if state.has_tracks_apart() and is_footage(state, stretch, piece) { pieces.has(piece) }
      }
  }
}

// Both encoders' segments, played or not, by their starts and with the main's first on a tie.
pub fn list_footage(state: State, stretch: Stretch, path: Str) -> List<FootageView> {
  claim lists_footage(result, state, stretch, path)

  footage_views(state, in_order(footage(state, stretch)), path)
}

// Whether one of the corrections has the piece, in the disputed clip's stream but not in that clip.
spec fn is_earlier_footage(
  state: State,
  corrections: [Stretch],
  disputed: Stretch,
  piece: Piece,
) -> Bool {
  not is_footage(state, disputed, piece) and any stretch in corrections {
    stretch.stream == disputed.stream and is_footage(state, stretch, piece)
  }
}

pub spec fn lists_earlier_footage(
  items: [FootageView],
  state: State,
  corrections: [Stretch],
  disputed: Stretch,
  path: Str,
) -> Bool {
  any pieces: List<Piece> {
    items.size == pieces.size
      and every at, piece in pieces {
        is_earlier_footage(state, corrections, disputed, piece)
          and stands_for(items[at], state, piece, path)
      }
      and every piece: Piece {
        if state.has_tracks_apart() and is_earlier_footage(state, corrections, disputed, piece) {
          pieces.has(piece)
        }
      }
  }
}

// Like `list_footage`, for what a disputed clip had before these corrections, and has no longer.
pub fn list_earlier_footage(
  state: State,
  corrections: [Stretch],
  disputed: Stretch,
  path: Str,
) -> List<FootageView> {
  claim lists_earlier_footage(result, state, corrections, disputed, path)

  footage_views(state, in_order(earlier_footage(state, corrections, disputed)), path)
}

// Thousands of corrections may share their segments, so this reads those once for all of them.
fn earlier_footage(state: State, corrections: [Stretch], disputed: Stretch) -> List<Piece> {
  claim every piece in result { is_earlier_footage(state, corrections, disputed, piece) }
  claim every piece: Piece {
    if state.has_tracks_apart() and is_earlier_footage(state, corrections, disputed, piece) {
      result.has(piece)
    }
  }

  own = corrections.filter(stretch => stretch.stream == disputed.stream)
  var span = own.first()?.span else return []
  for at, stretch in own {
    invariant every i in 0..at {
      span.start <= own[i].span.start and own[i].span.end <= span.end
    }

    span = span.joined(stretch.span)
  }

  footage(state, Stretch { stream: disputed.stream, span }).filter(piece => {
    segment = state.segments.get(piece.id) else panic("footage is stored")
    not disputed.covers(segment) and own.any(stretch => stretch.covers(segment))
  })
}

fn in_order(pieces: [Piece]) -> List<Piece> {
  pieces.sorted_by(piece => (piece.span.start, Int(piece.encoder)))
}

fn footage_views(state: State, pieces: [Piece], path: Str) -> List<FootageView> {
  pieces.map(piece => {
    segment = state.segments.get(piece.id) else panic("footage is stored")
    FootageView {
      encoder: piece.encoder,
      start_ms: piece.span.start,
      end_ms: piece.span.end,
      received_at: segment.received_at,
      url: "{path}/segments/{piece.id}",
    }
  })
}

pub fn send_video(request: http.Request, id: Str, segment: Segment, edit out: http.Stream) {
  name = "{segment.encoder.name}-{segment.span.start}"
  folder = database.upload_folder()
  var file = segment.file
  loop {
    return attachments.send(
      request,
      folder,
      file,
      "application/octet-stream",
      name,
      edit out,
    ) catch e {
      // A resend may have replaced the file since the segment was looked up.
      latest = database.state().segments.get(id)?.file else fail e
      if latest == file or out.status() != 0 { fail e }
      file = latest
      continue
    }
  }
}
