// Deletes footage once its time is up and nothing needs it. A segment that's needed then is kept,
// and is only looked at again when something that needed it has ended.
import server/http
import server/jobs
import server/saved_state { Tx }
import ./state { Release, State, database }
import ./timeline { Encoder, Span }

// How long a segment is stored after it arrives, if nothing needs it.
pub data Retention { period: Duration }

// Other writers wait for each step, so a long clip is released this many segments at a time.
const release_batch = 500

pub fn add_jobs(edit router: http.Router<Text>) {
  router.background(() => jobs.when_due(database, s => s.segments.times(it => it.expires), expire))
  router.background(() => {
    jobs.when_due(database, s => s.releases.times(it => it.due), continue_release)
  })
}

// This is the only function that deletes a segment, and the store then deletes its file.
fn expire(edit state: State, edit tx: Tx, id: Str) {
  var segment = state.segments.get(id) else panic("a row that's due is there")
  if tx.now < segment.expires_at { return }  // The clock was set back, so this is tried again.
  if state.is_needed(segment) {
    segment.is_kept = true
    state.segments.put(id, segment)
  } else {
    state.segments.remove(id)
  }
}

// Call this in the change that ends `holder`'s need for a stretch of footage.
pub fn release(edit state: State, tx: Tx, holder: Str, stream: Str, span: Span) {
  for encoder in Encoder.all {
    state.releases.put((holder, encoder.name), Release { stream, encoder, span, due: tx.now })
  }
}

// Makes kept segments due again, so that `expire` decides whether anything else needs them.
fn continue_release(edit state: State, edit _tx: Tx, key: (Text, Text)) {
  pending = state.releases.get(key) else panic("a row that's due is there")
  batch = state.segments_in(pending.stream, pending.encoder, pending.span, release_batch)
  for (id, segment) in batch {
    if segment.is_kept {
      _ = state.segments.update(id, row => { row.is_kept = false })
    }
  }

  if batch.last() is some((_, last)) and last.span.end < pending.span.end {
    rest = Span { start: last.span.end, end: pending.span.end }
    state.releases.put(key, Release { ..pending, span: rest, due: pending.due + 1ms })
  } else {
    state.releases.remove(key)
  }
}
