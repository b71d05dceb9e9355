// Deletes footage once its time is up and nothing needs it. A segment that's needed then is kept,
// and is only looked at again when something that needed it has ended.
part expiry/releases, expiry/pacing, expiry/full_disk

import io
import tasks
import server/http
import server/rules
import server/saved_state { Tx }
import server/store
import ./state { Release, Segment, State, Stretch, database, is_on_track }
import ./timeline { Encoder, Span }

pub data Retention {
  period: Duration,  // how long a segment is stored after it arrives, if nothing needs it
  hold: Duration,    // how long a clip is held after it's withdrawn
}

// These don't use `jobs.when_due`, which runs all that's overdue without a pause.
pub fn add_jobs(edit router: http.Router<Text>) {
  router.background(() => {
    take_turns(
      due_segments,
      (state, tx, ids) => expire_within(edit state, edit tx, ids, expiry_budget),
    )
  })

  router.background(() => {
    take_turns(due_release, (state, tx, keys) => continue_release(edit state, edit tx, keys[0]))
  })

  router.background(
    () => take_turns(removable_holds, (state, tx, ids) => end_holds(edit state, edit tx, ids))
  )

  router.background(() => free_while_full())
}

fn due_segments(state: State, now: Moment, cursor: Str) -> store.Page<Text> {
  due = state.segments.all_by(it => it.expires).through(now)
  due.page<Text>(cursor, expiry_budget.searches, (id, _) => id)
}

// Those that are kept for a dispute stay due, and are passed over until it's closed.
fn due_holds(state: State, now: Moment, cursor: Str) -> store.Page<Text> {
  due = state.holds.all_by(it => it.ends).through(now)
  page = due.page<(Text, Bool)>(cursor, hold_batch, (id, hold) => {
    (id, state.still_needs_footage(hold, now))
  })

  store.Page { items: page.items.filter(it => not it.1).map(it => copy it.0), next: page.next }
}

// Call this in the change that stores a segment. The job's pace is limited, so each upload also
// expires as much of its host's overdue footage as it adds, and expiry can't fall behind them.
pub fn make_room(edit state: State, edit tx: Tx, host: Str, bytes: Int) {
  overdue = state.segments.all_by(it => it.host_expires).under(host).through((host, tx.now))
  budget = upload_budget(bytes)
  ids = overdue.limit(budget.searches).keys()
  expire_within(edit state, edit tx, ids, budget)
}

// Expires these segments in order, for as long as the budget lasts.
fn expire_within(edit state: State, edit tx: Tx, ids: [Text], budget: Budget) {
  var left = budget
  for id in ids {
    if left.is_spent() { return }
    segment = state.segments.get(id) else continue  // Another change has deleted it.
    left.count_search(state, segment)
    expire(edit state, edit tx, id, is_needed: state.is_needed(segment, tx.now))
    if not state.segments.has(id) { left.count_deletion(segment) }
  }
}

// This is the only function that deletes a segment, and the store then deletes its file.
fn expire(edit state: State, edit tx: Tx, id: Str, is_needed: Bool) {
  var segment = state.segments.get(id) else panic("a row that's due is there")
  is_time_up = segment.expires_at <= tx.now  // If the clock was set back, it waits for that again.
  if is_time_up and not is_needed {
    state.segments.remove(id)
  } else if segment.is_kept != is_time_up {
    segment.is_kept = is_time_up
    state.segments.put(id, segment)
  }
}

fn end_holds(edit state: State, edit tx: Tx, ids: [Text]) {
  tx.allow_when_full()  // Memory may be short, and it adds rows only in order to free footage.
  spec original = state.holds
  for id in ids {
    invariant every other: Text {
      if original.row(other) is some(hold) {
        state.holds.row(other) == some(hold)
          or (state.holds.row(other) is none and not state.still_needs_footage(hold, tx.now))
      }
    }

    hold = state.holds.get(id) else continue
    match state.stage_of(hold, tx.now) {
      :held | :kept_for_dispute => {}
      :restored => state.holds.remove(id)
      :ended => {
        state.holds.remove(id)
        release(edit state, tx, hold.clip.stream, hold.clip.span)
      }
    }
  }
}
