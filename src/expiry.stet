// Deletes footage once its time is up and nothing needs it. A segment that's needed then is kept,
// and is only looked at again when something that needed it has ended.
import server/http
import server/jobs
import server/saved_state { Tx }
import ./state { Release, Segment, State, database }
import ./timeline { Encoder, Span }

// How long a segment is stored after it arrives, if nothing needs it.
pub data Retention { period: Duration }

// Other writers wait for each step, so a long clip is released this many segments at a time.
const release_batch = 25

// The store holds up a host's uploads for as long as it has files of theirs to delete, so it needs
// time to catch up between steps.
const release_pause = 100ms

pub fn add_jobs(edit router: http.Router<Text>) {
  router.background(() => jobs.when_due(database, s => s.segments.times(it => it.expires), expire))
  router.background(() => {
    jobs.when_due(database, s => s.releases.times(it => it.due), continue_release)
  })
}

// This is the only function that deletes a segment, and the store then deletes its file.
fn expire(edit state: State, edit tx: Tx, id: Str) {
  var segment = state.segments.get(id) else panic("a row that's due is there")
  is_time_up = segment.expires_at <= tx.now  // If the clock was set back, it waits for that again.
  if is_time_up and not state.is_needed(segment) {
    state.segments.remove(id)
  } else if segment.is_kept != is_time_up {
    segment.is_kept = is_time_up
    state.segments.put(id, segment)
  }
}

// Call this in the change that ends `holder`'s need for a stretch of footage. A need ends only
// once, so this never replaces a release that's under way.
pub fn release(edit state: State, tx: Tx, holder: Str, stream: Str, span: Span) {
  for encoder in Encoder.all {
    due = next_turn(state, tx)
    state.releases.insert((holder, encoder.name), Release { stream, encoder, span, due })
  }
}

// Releases take turns, so that many of them together delete no faster than one.
fn next_turn(state: State, tx: Tx) -> Moment { tx.now + release_pause * state.releases.size() }

// Looks at some kept segments again. They're deleted in this change, and not just made due, since a
// store that's nearly full refuses a large change that removes nothing.
fn continue_release(edit state: State, edit tx: Tx, key: (Text, Text)) {
  tx.allow_when_full()  // Even a step that deletes nothing has to save its place.
  pending = state.releases.get(key) else panic("a row that's due is there")
  batch = state.segments_in(pending.stream, pending.encoder, pending.span, release_batch)
  count_before = state.segments.size()
  spec original = state.segments
  for at, (id, segment) in batch {
    // No segment is left newly kept, or kept after its turn, unless it's needed.
    invariant every other: Text {
      if state.segments.row(other) is some(row) and row.is_kept {
        original.row(other) == some(row) or state.has_need_for(row)
      }
    }

    invariant every i in 0..at {
      if state.segments.row(batch[i].0) is some(row) and row.is_kept { state.has_need_for(row) }
    }

    invariant every other: Text {
      if state.segments.row(other) is some(row) {
        original.row(other) is some(was) and row == Segment { ..was, is_kept: row.is_kept }
      }
    }

    if segment.is_kept { expire(edit state, edit tx, id) }
  }

  if batch.last() is some((_, last)) and last.span.end < pending.span.end {
    rest = Span { start: last.span.end, end: pending.span.end }
    has_deleted = state.segments.size() < count_before
    due = if has_deleted { next_turn(state, tx) } else { pending.due + 1ms }
    state.releases.put(key, Release { ..pending, span: rest, due })
  } else {
    state.releases.remove(key)
  }
}
