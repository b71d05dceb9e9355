// Turns stored segments into the playlists and the video that callers are sent.
import json { Json }
import server/attachments
import server/http
import ./playlist { Piece }
import ./state { Segment, State, database }
import ./timeline { Encoder, Span }

pub data SegmentView is Json { encoder: Encoder, start_ms: Int, end_ms: Int, url: Text }
pub data GapView is Json { start_ms: Int, end_ms: Int }

pub data PlaylistView is Json {
  covered_ms: Int,
  switches: Int,
  segments: List<SegmentView>,
  gaps: List<GapView>,
}

// Both encoders' segments that overlap `span`, with their ids.
pub fn footage(state: State, stream: Str, span: Span) -> List<(Text, Segment)> {
  state.segments_in(stream, :main, span) + state.segments_in(stream, :spare, span)
}

// Each segment's address is under `path`, whose route decides who may fetch it.
pub fn playlist_view(window: Span, segments: [(Text, Segment)], path: Str) -> PlaylistView {
  offered =
    segments.map(((id, segment)) => Piece { id, encoder: segment.encoder, span: segment.span })
  built = playlist.build(window, offered)
  PlaylistView {
    covered_ms: playlist.coverage(window, built.pieces),
    switches: playlist.switch_count(built.pieces),
    segments: built.pieces.map(piece => SegmentView {
      encoder: piece.encoder,
      start_ms: piece.span.start,
      end_ms: piece.span.end,
      url: "{path}/segments/{piece.id}",
    }),
    gaps: built.gaps.map(gap => GapView { start_ms: gap.start, end_ms: gap.end }),
  }
}

pub fn send_video(request: http.Request, segment: Segment, edit out: http.Stream) {
  name = "{segment.encoder.name}-{segment.span.start}"
  folder = database.upload_folder()
  attachments.send(request, folder, segment.file, "application/octet-stream", name, edit out)
}
