// How fast footage is deleted. The work is done in turns. Each is one change, which other writers
// wait for.
part of expiry

const pause = 100ms
const pause_between_reads = 2ms
const pause_after_failure = 1s

// Runs `step` on the first page of rows that are due, until the server stops. A page that can't be
// saved, as on a full disk, is passed over until the rest have had their turns.
fn take_turns<Id: Copy + Owned>(
  find_due: fn(State, Moment, Str) -> store.Page<Id>,
  step: saved_state.EditWith<State, [Id]>,
) {
  var cursor = ""
  while not tasks.is_canceled() {
    due = find_due(database.state(), Clock.now(), cursor)
    if due.items.is_empty() {
      cursor = due.next else ""
      _ = tasks.sleep(if due.next is none { pause } else { pause_between_reads })
      continue
    }

    if due.next is none { cursor = "" }
    is_saved = take_turn((state, tx) => step(edit state, edit tx, due.items))
    if not is_saved { cursor = due.next else "" }
  }
}

// Returns false if the change failed, once it has logged that and paused.
fn take_turn(step: saved_state.Edit<State>) -> Bool {
  started = Clock.monotonic()
  has_deleted = database.change(rules.no_caller(), (state, tx) => {
    count_before = state.segments.size()
    step(edit state, edit tx)
    state.segments.size() < count_before
  }) catch e {
    Log.line("couldn't expire some footage: {e}")
    _ = tasks.sleep(pause_after_failure)
    return false
  }

  // The store holds up a host's uploads for as long as it has files of theirs to delete, so a turn
  // that deletes any is followed by time to catch up. That's longer if the disk is slow.
  took = Clock.monotonic() - started
  if has_deleted { _ = tasks.sleep(max(pause, took * 8)) }
  true
}
