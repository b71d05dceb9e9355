// Deletes footage once its time is up and nothing needs it. A segment that's needed then is kept,
// and is only looked at again when something that needed it has ended.
part full_disk

import io
import tasks
import server/http
import server/rules
import server/saved_state { Tx }
import server/store
import ./state { Release, Segment, State, Stretch, database, is_on_track }
import ./timeline { Encoder, Span }

pub data Retention {
  period: Duration,  // how long a segment is stored after it arrives, if nothing needs it
  hold: Duration,    // how long a clip is held after it's withdrawn
}

// A turn is one change, which searches for what needs this many segments at most, since other
// writers wait for it.
const expiry_batch = 100
const release_batch = 25

// A release's turn may pass over this many, if they take no search.
const release_reach = 1_000

// A turn ends this many holds at most.
const hold_batch = 25

// An upload looks at this many at most. Many may arrive together, and the next waits for them all.
const upload_batch = 25

// A turn also ends at about this much video, since large files take longer to delete.
const turn_bytes = 128 << 20

// Each also ends after reading about this many holds, since thousands may overlap one segment.
const turn_reads = 20_000
const release_reads = 40_000
const upload_reads = 1_500

const pause = 100ms
const pause_between_reads = 2ms
const pause_after_failure = 1s

// These don't use `jobs.when_due`, which runs all that's overdue without a pause.
pub fn add_jobs(edit router: http.Router<Text>) {
  router.background(() => {
    take_turns(
      due_segments,
      (state, tx, ids) => expire_until(edit state, edit tx, ids, turn_bytes, turn_reads),
    )
  })

  router.background(() => {
    take_turns(due_release, (state, tx, keys) => continue_release(edit state, edit tx, keys[0]))
  })

  router.background(
    () => take_turns(removable_holds, (state, tx, ids) => end_holds(edit state, edit tx, ids))
  )

  router.background(() => free_while_full())
}

fn due_segments(state: State, now: Moment, cursor: Str) -> store.Page<Text> {
  due = state.segments.all_by(it => it.expires).through(now)
  due.page<Text>(cursor, expiry_batch, (id, _) => id)
}

fn due_release(state: State, now: Moment, cursor: Str) -> store.Page<(Text, Text)> {
  due = state.releases.all_by(it => it.due).through(now)
  due.page<(Text, Text)>(cursor, 1, (key, _) => key)
}

// Those that are kept for a dispute stay due, and are passed over until it's closed.
fn due_holds(state: State, now: Moment, cursor: Str) -> store.Page<Text> {
  due = state.holds.all_by(it => it.ends).through(now)
  page = due.page<(Text, Bool)>(cursor, hold_batch, (id, hold) => {
    (id, state.still_needs_footage(hold, now))
  })

  store.Page { items: page.items.filter(it => not it.1).map(it => copy it.0), next: page.next }
}

// Runs `step` on the first page of rows that are due, until the server stops. A page that can't be
// saved, as on a full disk, is passed over until the rest have had their turns.
fn take_turns<Id: Copy + Owned>(
  find_due: fn(State, Moment, Str) -> store.Page<Id>,
  step: saved_state.EditWith<State, [Id]>,
) {
  var cursor = ""
  while not tasks.is_canceled() {
    due = find_due(database.state(), Clock.now(), cursor)
    if due.items.is_empty() {
      cursor = due.next else ""
      _ = tasks.sleep(if due.next is none { pause } else { pause_between_reads })
      continue
    }

    if due.next is none { cursor = "" }
    take_turn((state, tx) => step(edit state, edit tx, due.items)) catch e {
      Log.line("couldn't expire some footage: {e}")
      cursor = due.next else ""
      _ = tasks.sleep(pause_after_failure)
    }
  }
}

// The store holds up a host's uploads for as long as it has files of theirs to delete, so a turn
// that deletes any is followed by time to catch up. That's longer if the disk is slow.
fn take_turn(step: saved_state.Edit<State>) {
  started = Clock.monotonic()
  has_deleted = database.change(rules.no_caller(), (state, tx) => {
    count_before = state.segments.size()
    step(edit state, edit tx)
    state.segments.size() < count_before
  })

  took = Clock.monotonic() - started
  if has_deleted { _ = tasks.sleep(max(pause, took * 8)) }
}

// Call this in the change that stores a segment. The job's pace is limited, so each upload also
// expires as much of its host's overdue footage as it adds, and expiry can't fall behind them.
pub fn make_room(edit state: State, edit tx: Tx, host: Str, bytes: Int) {
  overdue = state.segments.all_by(it => it.host_expires).under(host).through((host, tx.now))
  ids = overdue.limit(upload_batch).keys()
  expire_until(edit state, edit tx, ids, bytes, upload_reads)
}

// Expires these segments in order, until it has deleted that many bytes or read that many holds.
fn expire_until(edit state: State, edit tx: Tx, ids: [Text], bytes: Int, reads: Int) {
  var deleted = 0, holds_read = 0
  for id in ids {
    if deleted >= bytes or holds_read >= reads { return }
    segment = state.segments.get(id) else continue  // Another change has deleted it.
    holds_read += state.holds_to_read(segment)
    expire(edit state, edit tx, id, is_needed: state.is_needed(segment, tx.now))
    if not state.segments.has(id) { deleted += segment.file.blob.size }
  }
}

// This is the only function that deletes a segment, and the store then deletes its file.
fn expire(edit state: State, edit tx: Tx, id: Str, is_needed: Bool) {
  var segment = state.segments.get(id) else panic("a row that's due is there")
  is_time_up = segment.expires_at <= tx.now  // If the clock was set back, it waits for that again.
  if is_time_up and not is_needed {
    state.segments.remove(id)
  } else if segment.is_kept != is_time_up {
    segment.is_kept = is_time_up
    state.segments.put(id, segment)
  }
}

// Call this in the change that ends a need for a stretch of footage. However many end while a
// track's release is under way, they add just one more pass over it, and don't set this one back.
pub fn release(edit state: State, tx: Tx, stream: Str, span: Span) {
  for encoder in Encoder.all {
    key = (stream, encoder.name)
    if state.releases.get(key) is some(pending) {
      if pending.stream != stream or pending.encoder != encoder {
        panic("ids are never used twice")
      }

      state.releases.put(key, Release { ..pending, next: span.joined(pending.next else span) })
    } else {
      state.releases.insert(key, Release { stream, encoder, span, due: tx.now })
    }
  }
}

fn end_holds(edit state: State, edit tx: Tx, ids: [Text]) {
  tx.allow_when_full()  // Memory may be short, and it adds rows only in order to free footage.
  spec original = state.holds
  for id in ids {
    invariant every other: Text {
      if original.row(other) is some(hold) {
        state.holds.row(other) == some(hold)
          or (state.holds.row(other) is none and not state.still_needs_footage(hold, tx.now))
      }
    }

    hold = state.holds.get(id) else continue
    match state.stage_of(hold, tx.now) {
      :held | :kept_for_dispute => {}
      :restored => state.holds.remove(id)
      :ended => {
        state.holds.remove(id)
        release(edit state, tx, hold.clip.stream, hold.clip.span)
      }
    }
  }
}

// A turn's worth of kept segments that nothing needs, and the part of the stretch that's after
// them.
data Survey { unneeded: List<Text>, rest: Span? }

spec fn is_unneeded(state: State, id: Str, now: Moment) -> Bool {
  state.segments.row(id) is some(segment) and not state.has_need_for(segment, now)
}

fn survey(state: State, stream: Str, encoder: Encoder, span: Span, now: Moment) -> Survey {
  claim every id in result.unneeded { is_unneeded(state, id, now) }
  claim every id: Text {
    if state.has_tracks_apart()
        and state.segments.row(id) is some(segment)
        and segment.is_kept
        and is_on_track(segment, stream, encoder, span) {
      state.has_need_for(segment, now)
        or result.unneeded.has(id)
        or (result.rest is some(rest) and is_on_track(segment, stream, encoder, rest))
    }
  }

  ahead = state.segments_in(stream, encoder, span, release_reach)
  var unneeded = List<Text>(), searches = 0, bytes = 0, holds_read = 0
  var last_need: Stretch? = none  // What needs one segment usually needs the next too.
  for at, (id, segment) in ahead {
    invariant if last_need is some(need) { state.has_need(need, now) }
    invariant every i in 0..at {
      if ahead[i].1.is_kept {
        state.has_need_for(ahead[i].1, now) or unneeded.has(ahead[i].0)
      }
    }

    if not segment.is_kept or last_need?.covers(segment) == true { continue }
    if searches == release_batch or bytes >= turn_bytes or holds_read >= release_reads {
      return Survey { unneeded, rest: Span { start: segment.span.start, end: span.end } }
    }

    searches += 1
    holds_read += state.holds_to_read(segment)
    if state.need_for(segment, now) is some(need) {
      last_need = need
    } else {
      unneeded.push(id)
      bytes += segment.file.blob.size
    }
  }

  rest = if ahead.size < release_reach { none } else { span.after(ahead[ahead.size - 1].1.span) }
  Survey { unneeded, rest }
}

// Looks at some kept segments again. They're deleted in this change, and not just made due, since a
// store that's nearly full refuses a large change that removes nothing.
fn continue_release(edit state: State, edit tx: Tx, key: (Text, Text)) {
  tx.allow_when_full()  // Even a step that deletes nothing has to save its place.
  pending = state.releases.get(key) else return  // A turn that seemed to fail has finished it.
  Survey { unneeded, rest } = survey(state, pending.stream, pending.encoder, pending.span, tx.now)
  spec original = state.segments
  for at, id in unneeded {
    // Only these segments are touched, and none is kept after its turn.
    invariant every other: Text {
      if not unneeded.has(other) { state.segments.row(other) == original.row(other) }
    }

    invariant every i in 0..at { state.segments.row(unneeded[i])?.is_kept != true }
    invariant every other: Text {
      if state.segments.row(other) is some(row) {
        original.row(other) is some(was) and row == Segment { ..was, is_kept: row.is_kept }
      }
    }

    expire(edit state, edit tx, id, is_needed: false)
  }

  // With a new `due`, it goes last.
  match (rest, pending.next) {
    (some(span), _) => state.releases.put(key, Release { ..pending, span, due: tx.now })
    (none, some(span)) =>
      state.releases.put(key, Release { ..pending, span, next: none, due: tx.now })
    (none, none) => state.releases.remove(key)
  }
}
