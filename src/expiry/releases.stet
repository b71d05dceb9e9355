// A release looks at a stretch's kept segments again, once something has stopped needing them.
part of expiry

// Call this in the change that ends a need for a stretch of footage. However many end while a
// track's release is under way, they add just one more pass over it, and don't set this one back.
pub fn release(edit state: State, tx: Tx, stream: Str, span: Span) {
  for encoder in Encoder.all {
    key = (stream, encoder.name)
    if state.releases.get(key) is some(pending) {
      if pending.stream != stream or pending.encoder != encoder {
        panic("a track's key only ever has that track's release")
      }

      state.releases.put(key, Release { ..pending, next: span.joined(pending.next else span) })
    } else {
      state.releases.insert(key, Release { stream, encoder, span, due: tx.now })
    }
  }
}

fn due_release(state: State, now: Moment, cursor: Str) -> store.Page<(Text, Text)> {
  due = state.releases.all_by(it => it.due).through(now)
  due.page<(Text, Text)>(cursor, 1, (key, _) => key)
}

// A turn's worth of kept segments that nothing needs, and the part of the stretch that's after
// them.
data Survey { unneeded: List<Text>, rest: Span? }

spec fn is_unneeded(state: State, id: Str, now: Moment) -> Bool {
  state.segments.row(id) is some(segment) and not state.anything_needs(segment, now)
}

fn survey(state: State, stream: Str, encoder: Encoder, span: Span, now: Moment) -> Survey {
  claim every id in result.unneeded { is_unneeded(state, id, now) }
  claim every id: Text {
    if state.has_tracks_apart()
        and state.segments.row(id) is some(segment)
        and segment.is_kept
        and is_on_track(segment, stream, encoder, span) {
      state.anything_needs(segment, now)
        or result.unneeded.has(id)
        or (result.rest is some(rest) and is_on_track(segment, stream, encoder, rest))
    }
  }

  ahead = state.segments_in(stream, encoder, span, release_reach)
  var unneeded = List<Text>(), budget = release_budget
  var last_need: Stretch? = none  // What needs one segment usually needs the next too.
  for at, (id, segment) in ahead {
    invariant if last_need is some(need) { state.needs_all_of(need, now) }
    invariant every i in 0..at {
      if ahead[i].1.is_kept {
        state.anything_needs(ahead[i].1, now) or unneeded.has(ahead[i].0)
      }
    }

    if not segment.is_kept or last_need?.covers(segment) == true { continue }
    if budget.is_spent() {
      return Survey { unneeded, rest: Span { start: segment.span.start, end: span.end } }
    }

    budget.count_search(state, segment)
    if state.need_for(segment, now) is some(need) {
      last_need = need
    } else {
      unneeded.push(id)
      budget.count_deletion(segment)
    }
  }

  rest = if ahead.size < release_reach { none } else { span.after(ahead[ahead.size - 1].1.span) }
  Survey { unneeded, rest }
}

// Looks at some kept segments again. They're deleted in this change, and not just made due, since a
// store that's nearly full refuses a large change that removes nothing.
fn continue_release(edit state: State, edit tx: Tx, key: (Text, Text)) {
  tx.allow_when_full()  // Even a step that deletes nothing has to save its place.
  pending = state.releases.get(key) else return  // A turn that seemed to fail has finished it.
  Survey { unneeded, rest } = survey(state, pending.stream, pending.encoder, pending.span, tx.now)
  spec original = state.segments
  for at, id in unneeded {
    // Only these segments are touched, and none is kept after its turn.
    invariant every other: Text {
      if not unneeded.has(other) { state.segments.row(other) == original.row(other) }
    }

    invariant every i in 0..at { state.segments.row(unneeded[i])?.is_kept != true }
    invariant every other: Text {
      if state.segments.row(other) is some(row) {
        original.row(other) is some(was) and row == Segment { ..was, is_kept: row.is_kept }
      }
    }

    expire(edit state, edit tx, id, is_needed: false)
  }

  // With a new `due`, it goes last.
  match (rest, pending.next) {
    (some(span), _) => state.releases.put(key, Release { ..pending, span, due: tx.now })
    (none, some(span)) =>
      state.releases.put(key, Release { ..pending, span, next: none, due: tx.now })
    (none, none) => state.releases.remove(key)
  }
}
