// Support preserves a clip by opening a dispute, which outlasts the clip until it's closed.
import error
import json { Json }
import server/http { Created, Reply, Request, Response }
import server/saved_state { Tx }
import server/verbs { Verbs }
import ./access { Support }
import ./clips { ClipView }
import ./expiry
import ./paging { Page, PageSize }
import ./playback { FootageView, PlaylistView }
import ./playlist { Piece }
import ./state { Closing, Dispute, DisputeStatus, Remark, State, Stretch, database }

pub fn add_routes(edit router: http.Router<Text>) {
  router.write("POST /clips/:id/disputes", open)
  router.write("POST /disputes/:id/close", close)
  router.read("GET /disputes", list)
  router.read("GET /disputes/:id", show)
}

data DisputeView {
  id: Text,
  clip: ClipView,
  reason: Text,
  corrected_clip: Text?,
  opened_by: Text,
  opened_at: Moment,
  closed: Closing?,
}

DisputeView is Json { writes_null = true }

fn view(state: State, id: Str, dispute: Dispute) -> DisputeView {
  DisputeView {
    id,
    clip: clips.view(state, dispute.clip_id, dispute.clip),
    reason: dispute.reason,
    corrected_clip: dispute.corrected_clip,
    opened_by: dispute.opened_by,
    opened_at: dispute.opened_at,
    closed: dispute.closed,
  }
}

data NewDispute is Json { reason: Remark }

fn open(support: Support, request: Request, id: Str, new: NewDispute) -> Response {
  database.write(request, support.caller, (state, tx) => {
    access.require_present_role(tx, :support)
    tx.allow_when_full()  // Withdrawals still work then, so this has to as well.
    dispute = new_dispute(state, tx, id, new.reason)
    dispute_id = tx.new_id()
    state.disputes.insert(dispute_id, dispute)
    Created(view(state, dispute_id, dispute)).respond()
  })
}

// Its evidence is a live clip's footage as it is now, or a held clip's from when its hold began.
fn new_dispute(state: State, tx: Tx, clip_id: Str, reason: Remark) -> Dispute {
  live = state.clips.get(clip_id)
  hold = if live is none { state.held(clip_id, tx.now) } else { none }
  Dispute {
    clip_id,
    clip: error.found(live else hold?.clip),
    upload_count: hold?.upload_count else state.upload_count,
    reason,
    opened_by: tx.user_id,
    opened_at: tx.now,
    corrected_clip: hold?.corrected_clip,
    last_correction_order: state.last_correction_order(clip_id),
  }
}

data Verdict is Json { outcome: Remark }

fn close(support: Support, request: Request, id: Str, verdict: Verdict) -> Response {
  database.write(request, support.caller, (state, tx) => {
    access.require_present_role(tx, :support)
    tx.allow_when_full()  // It may be the only way to free some space.
    var dispute = error.found(state.disputes.get(id))
    access.require_impartial(state, tx, dispute.clip)
    if dispute.closed is not none { fail error.conflict("it's already closed", code: "closed") }
    dispute.closed = Closing { outcome: verdict.outcome, closed_by: tx.user_id, closed_at: tx.now }
    state.disputes.put(id, dispute)
    expiry.release(edit state, tx, dispute.clip.stream, dispute.clip.span)
    http.json_of(200, view(state, id, dispute))
  })
}

data Search is http.Query { status: DisputeStatus = :open, from: Text = "", limit: PageSize = 50 }

fn list(_: Support, request: Request, search: Search) -> Page<DisputeView> {
  database.read(request, state => {
    newest_first = state.disputes.all_with_key(it => it.status, search.status.name).reversed()
    paging.reply(newest_first.page(search.from, search.limit, (id, row) => view(state, id, row)))
  })
}

data Evidence {
  dispute: DisputeView,
  playlist: PlaylistView?,
  footage: List<FootageView>?,
  earlier_footage: List<FootageView>?,
}

Evidence is Json { writes_null = true }

fn show(_: Support, request: Request, id: Str) -> Response {
  database.read(request, state => evidence(state, id))
}

// A closed dispute has no playlist and lists no footage, since that may be gone.
fn evidence(state: State, id: Str) -> Response {
  claim fails == (state.disputes.row(id) is none)
  claim if succeeds and state.disputes.row(id) is some(dispute) and dispute.closed is none {
    any sent: Evidence {
      playback.sends(result, sent)
        and sent.playlist is some(shown)
        and playback.is_playlist_for(
          shown,
          state,
          dispute.as_opened(),
          "/streams/{dispute.clip.stream}",
        )
        and sent.footage is some(listed)
        and playback.lists_footage(
          listed,
          state,
          dispute.as_opened(),
          "/streams/{dispute.clip.stream}",
        )
        and sent.earlier_footage is some(earlier)
        and playback.lists_earlier_footage(
          earlier,
          state,
          corrections(state, dispute),
          dispute.as_opened(),
          "/streams/{dispute.clip.stream}",
        )
    }
  }

  dispute = error.found(state.disputes.get(id))
  path = "/streams/{dispute.clip.stream}"
  (stretch, is_open) = (dispute.as_opened(), dispute.closed is none)
  http.json_of(200, Evidence {
    dispute: view(state, id, dispute),
    playlist: if is_open { playback.playlist_for(state, stretch, path) } else { none },
    footage: if is_open { playback.list_footage(state, stretch, path) } else { none },
    earlier_footage: if is_open {
      playback.list_earlier_footage(state, corrections(state, dispute), stretch, path)
    } else {
      none
    },
  })
}

// The clip's earlier times, from the corrections that were held when the dispute was opened.
fn corrections(state: State, dispute: Dispute) -> List<Stretch> {
  claim every stretch: Stretch {
    result.has(stretch) == any id: Text {
      state.holds.row(id) is some(hold)
        and dispute.includes(hold)
        and stretch == hold.as_withdrawn()
    }
  }

  rows = state.holds.all_by(it => it.corrected).under(dispute.clip_id).values()
  rows.filter(hold => dispute.includes(hold)).map(hold => hold.as_withdrawn())
}

// A dispute plays and lists just the evidence that `State.rules` preserves.
pub proof fn plays_its_evidence(state: State, dispute: Dispute, piece: Piece) {
  claim playback.is_footage(state, dispute.as_opened(), piece)
    == (state.evidence_of(dispute, piece.id) is some(segment)
      and segment.encoder == piece.encoder
      and segment.span == piece.span)
}
