// Who may do what. Handlers take one of these callers, and don't test a role themselves.
import error
import json { Json }
import server/http { SignedIn }
import server/saved_state { Tx }
import server/verbs { NoDatabase }
import ./state { Clip, Hold, Segment, State, Stream, shares_a_moment }
import ./timeline { Encoder, Span }

// A member has one role, and a higher rank doesn't include the lower ones. So nobody both sells
// products and settles disputes about them. Ranks are saved with the accounts, so keep them fixed.
pub table Role | rank: Int {
  member       | 0
  host         | 1
  support      | 2
  admin        | 3
}

pub Role is Json

fn require_role(caller: SignedIn<Text>, allowed: [Role]) {
  if not allowed.any(role => role.rank == caller.role) { fail error.forbidden(code: "wrong_role") }
}

pub check Host { pub readonly caller: SignedIn<Text> }

pub Host is verbs.Caller<Text> {
  checks = ["host"]

  fn admit(take by: SignedIn<Text>, _given: (), edit _tx: NoDatabase) -> Host {
    require_role(by, [:host])
    Host { caller: by }
  }
}

// The checks inside a change read `tx`, and not the route's caller, since that's who `State.rules`
// is about. `tx.role` is from when the request began, so the member's role is read again.
fn has_role(tx: Tx, role: Role) -> Bool {
  tx.role == role.rank and tx.members.get(tx.user_id)?.role == some(role.rank)
}

pub fn require_present_role(tx: Tx, role: Role) {
  if not has_role(tx, role) { fail error.forbidden(code: "wrong_role") }
}

// Another host's stream gets 404, as if it didn't exist.
pub fn require_own_stream(state: State, tx: Tx, id: Str) {
  require_present_role(tx, :host)
  if not state.is_host_of(tx.user_id, id) { fail error.not_found() }
}

pub fn require_own_stream_or_support(state: State, tx: Tx, id: Str) {
  if not has_role(tx, :support) { require_own_stream(state, tx, id) }
}

// A withdrawal by support is a takedown.
pub fn takes_down(tx: Tx) -> Bool { has_role(tx, :support) }

// A stream's owner may have been moved to support since they marked the clip.
pub fn require_impartial(state: State, tx: Tx, clip: Clip) {
  if state.is_host_of(tx.user_id, clip.stream) {
    fail error.forbidden("the dispute is about your own clip", code: "own_clip")
  }
}

// A host may make a clip of their own stream live, unless support has taken some of it down.
pub fn require_publisher(state: State, tx: Tx, clip: Clip) {
  require_own_stream(state, tx, clip.stream)
  if state.repeats_takedown(clip, tx.now) { fail taken_down() }
}

// A clip that overlaps a takedown stays live, so only what its correction adds is checked.
pub fn require_corrector(state: State, tx: Tx, clip: Clip, span: Span) {
  require_own_stream(state, tx, clip.stream)
  if state.adds_takedown(clip, span, tx.now) { fail taken_down() }
}

fn taken_down() -> error.Error {
  error.conflict("support has taken down a clip of that time", code: "taken_down")
}

// A host undoes their own withdrawal, and support undoes a takedown.
pub fn require_restorer(state: State, tx: Tx, hold: Hold) {
  if not has_role(tx, :support) {
    require_publisher(state, tx, hold.clip)
    if hold.is_taken_down { fail taken_down() }  // even one that blocks nothing
  } else if state.is_host_of(tx.user_id, hold.clip.stream) {
    fail error.forbidden("it's your own clip", code: "own_clip")
  } else if not hold.is_taken_down {
    fail error.forbidden("its host withdrew it", code: "wrong_role")
  }
}

pub check Support { pub readonly caller: SignedIn<Text> }

pub Support is verbs.Caller<Text> {
  checks = ["support"]

  fn admit(take by: SignedIn<Text>, _given: (), edit _tx: NoDatabase) -> Support {
    require_role(by, [:support])
    Support { caller: by }
  }
}

// Someone who may look inside streams: a host in their own, and support in all of them.
pub check Insider { pub readonly caller: SignedIn<Text> }

pub Insider is verbs.Caller<Text> {
  checks = ["host or support"]

  fn admit(take by: SignedIn<Text>, _given: (), edit _tx: NoDatabase) -> Insider {
    require_role(by, [:host, :support])
    Insider { caller: by }
  }
}

pub fn Insider.stream(self, state: State, id: Str) -> Stream {
  stream = error.found(state.streams.get(id))
  if stream.host != @caller.id and @caller.role != Role.support.rank { fail error.not_found() }
  stream
}

pub fn Insider.segment(self, state: State, stream: Str, id: Str) -> Segment {
  _ = @stream(state, stream)
  segment = error.found(state.segments.get(id))
  if segment.stream != stream { fail error.not_found() }
  segment
}

pub check Uploader {
  pub readonly host: Text,
  pub readonly stream: Text,
  pub readonly encoder: Encoder,
}

// The encoder that's making this change. Its key works only while the stream's owner is a host.
pub fn uploader(state: State, tx: Tx) -> Uploader {
  key = state.encoder_keys.get(tx.user_id) else fail error.new(401, code: "key_revoked")
  host = state.host_of(key.stream)
  if tx.members.get(host)?.role != some(Role.host.rank) {
    fail error.forbidden("the stream's owner is no longer a host", code: "not_a_host")
  }

  Uploader { host, stream: key.stream, encoder: key.encoder }
}

// The footage that anyone may fetch. It needn't be in the clip's playlist now, since a shopper may
// still be playing one from before a late segment arrived.
pub fn public_segment(state: State, clip_id: Str, segment_id: Str) -> Segment? {
  claim result == match (state.clips.row(clip_id), state.segments.row(segment_id)) {
    (some(clip), some(segment)) if shares_a_moment(clip, segment) => some(segment)
    else => none
  }

  clip = try state.clips.get(clip_id)
  segment = try state.segments.get(segment_id)
  if clip.needs(segment) { segment } else { none }
}
