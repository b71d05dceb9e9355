// Support preserves a clip by opening a dispute, which outlasts the clip until it's closed.
import error
import json { Json }
import server/http { Created, Reply, Request, Response }
import server/verbs { Verbs }
import ./access { Support }
import ./clips { ClipView }
import ./expiry
import ./holds
import ./paging { Page, PageSize }
import ./playback { FootageView, PlaylistView, Stretch }
import ./playlist { Piece }
import ./state { Clip, Closing, Dispute, DisputeStatus, Remark, State, database }

pub fn add_routes(edit router: http.Router<Text>) {
  router.write("POST /clips/:id/disputes", open)
  router.write("POST /disputes/:id/close", close)
  router.read("GET /disputes", list)
  router.read("GET /disputes/:id", show)
}

data DisputeView {
  id: Text,
  clip: ClipView,
  reason: Text,
  corrected_clip: Text?,
  opened_by: Text,
  opened_at: Moment,
  closed: Closing?,
}

DisputeView is Json { writes_null = true }

fn view(state: State, id: Str, dispute: Dispute) -> DisputeView {
  DisputeView {
    id,
    clip: clips.view(state, dispute.clip_id, dispute.clip),
    reason: dispute.reason,
    corrected_clip: dispute.corrected_clip,
    opened_by: dispute.opened_by,
    opened_at: dispute.opened_at,
    closed: dispute.closed,
  }
}

data NewDispute is Json { reason: Remark }

fn open(support: Support, request: Request, id: Str, new: NewDispute) -> Response {
  database.write(request, support.caller, (state, tx) => {
    access.require_present_role(tx, :support)
    tx.allow_when_full()  // Withdrawals still work then, so this has to as well.
    (clip, upload_count, corrected_clip) = error.found(subject(state, id, tx.now))
    dispute = Dispute {
      clip_id: id,
      clip,
      upload_count,
      reason: new.reason,
      opened_by: tx.user_id,
      opened_at: tx.now,
      corrected_clip,
      last_correction_order: state.last_correction_order(id),
    }

    dispute_id = tx.new_id()
    state.disputes.insert(dispute_id, dispute)
    Created(view(state, dispute_id, dispute)).respond()
  })
}

// The live or held clip for a new dispute, the count of uploads at which its evidence ends, and the
// clip that was corrected, if it's a held correction.
fn subject(state: State, id: Str, now: Moment) -> (Clip, Int, Text?)? {
  if state.clips.get(id) is some(clip) { return (clip, state.upload_count, none) }
  hold = try state.held(id, now)
  (hold.clip, hold.upload_count, hold.corrected_clip)
}

data Verdict is Json { outcome: Remark }

fn close(support: Support, request: Request, id: Str, verdict: Verdict) -> Response {
  database.write(request, support.caller, (state, tx) => {
    access.require_present_role(tx, :support)
    tx.allow_when_full()  // It may be the only way to free some space.
    var dispute = error.found(state.disputes.get(id))
    access.require_impartial(state, tx, dispute.clip)
    if dispute.closed is not none { fail error.conflict("it's already closed", code: "closed") }
    dispute.closed = Closing { outcome: verdict.outcome, closed_by: tx.user_id, closed_at: tx.now }
    state.disputes.put(id, dispute)
    expiry.release(edit state, tx, dispute.clip.stream, dispute.clip.span)
    http.json_of(200, view(state, id, dispute))
  })
}

data Search is http.Query { status: DisputeStatus = :open, from: Text = "", limit: PageSize = 50 }

fn list(_: Support, request: Request, search: Search) -> Page<DisputeView> {
  database.read(request, state => {
    newest_first = state.disputes.all_with_key(it => it.status, search.status.name).reversed()
    paging.reply(newest_first.page(search.from, search.limit, (id, row) => view(state, id, row)))
  })
}

data Evidence {
  dispute: DisputeView,
  playlist: PlaylistView?,
  footage: List<FootageView>?,
  earlier_footage: List<FootageView>?,
}

Evidence is Json { writes_null = true }

fn show(_: Support, request: Request, id: Str) -> Response {
  database.read(request, state => evidence(state, id))
}

// A closed dispute has no playlist and lists no footage, since that may be gone.
fn evidence(state: State, id: Str) -> Response {
  claim fails == (state.disputes.row(id) is none)
  claim if succeeds and state.disputes.row(id) is some(dispute) and dispute.closed is none {
    any sent: Evidence {
      playback.sends(result, sent)
        and sent.playlist is some(shown)
        and playback.is_playlist_for(
          shown,
          state,
          as_opened(dispute),
          "/streams/{dispute.clip.stream}",
        )
        and sent.footage is some(listed)
        and playback.lists_footage(
          listed,
          state,
          as_opened(dispute),
          "/streams/{dispute.clip.stream}",
        )
        and sent.earlier_footage is some(earlier)
        and playback.lists_other_footage(
          earlier,
          state,
          corrections(state, dispute),
          as_opened(dispute),
          "/streams/{dispute.clip.stream}",
        )
    }
  }

  dispute = error.found(state.disputes.get(id))
  path = "/streams/{dispute.clip.stream}"
  (stretch, is_open) = (as_opened(dispute), dispute.closed is none)
  http.json_of(200, Evidence {
    dispute: view(state, id, dispute),
    playlist: if is_open { playback.playlist_for(state, stretch, path) } else { none },
    footage: if is_open { playback.list_footage(state, stretch, path) } else { none },
    earlier_footage: if is_open {
      playback.list_other_footage(state, corrections(state, dispute), stretch, path)
    } else {
      none
    },
  })
}

// Later uploads are left out, or a host could displace what they said by sending other footage
// for the same time through their second encoder.
fn as_opened(dispute: Dispute) -> Stretch {
  claim result.span == dispute.clip.span

  Stretch {
    stream: dispute.clip.stream,
    span: dispute.clip.span,
    upload_count: dispute.upload_count,
  }
}

// The clip's earlier times, from the corrections that were held when the dispute was opened.
fn corrections(state: State, dispute: Dispute) -> List<Stretch> {
  claim every stretch: Stretch {
    result.has(stretch) == any id: Text {
      state.holds.row(id) is some(hold)
        and dispute.includes(hold)
        and stretch == holds.as_withdrawn(hold)
    }
  }

  rows = state.holds.all_by(it => it.corrected).under(dispute.clip_id).values()
  rows.filter(hold => dispute.includes(hold)).map(hold => holds.as_withdrawn(hold))
}

// A dispute plays and lists just the evidence that `State.rules` preserves.
pub proof fn plays_its_evidence(state: State, dispute: Dispute, piece: Piece) {
  claim playback.is_footage(state, as_opened(dispute), piece)
    == (state.evidence_of(dispute, piece.id) is some(segment)
      and segment.encoder == piece.encoder
      and segment.span == piece.span)
}
