// How fast footage is deleted. The work is done in turns. Each is one change, which other writers
// wait for.
part of expiry

// What one change may do. It stops once any of these has run out.
data Budget {
  searches: Int,    // for what needs a segment
  hold_reads: Int,  // by those searches, since thousands of holds may overlap one segment
  bytes: Int,       // of video deleted, since large files take longer
}

const turn_bytes = 128 << 20
const expiry_budget = Budget { searches: 100, hold_reads: 20_000, bytes: turn_bytes }
const release_budget = Budget { searches: 25, hold_reads: 40_000, bytes: turn_bytes }

// Many uploads may arrive together, and the next waits for them all.
fn upload_budget(bytes: Int) -> Budget { Budget { searches: 25, hold_reads: 1_500, bytes } }

fn Budget.is_spent(self) -> Bool { @searches <= 0 or @hold_reads <= 0 or @bytes <= 0 }

fn Budget.count_search(edit self, state: State, segment: Segment) {
  @searches -= 1
  @hold_reads -= state.holds_to_read(segment)
}

fn Budget.count_deletion(edit self, segment: Segment) { @bytes -= segment.file.blob.size }

// These limit work that takes no search.
const release_reach = 1_000  // the segments that a release's turn may pass over
const hold_batch = 25        // the holds that a turn may end

const pause = 100ms              // when nothing is due, and at least this after a deletion
const pause_between_reads = 2ms  // after a page that had nothing to delete
const pause_after_failure = 1s

// Runs `step` on the first page of rows that are due, until the server stops. A page that can't be
// saved, as on a full disk, is passed over until the rest have had their turns.
fn take_turns<Id: Copy + Owned>(
  find_due: fn(State, Moment, Str) -> store.Page<Id>,
  step: saved_state.EditWith<State, [Id]>,
) {
  var cursor = ""
  while not tasks.is_canceled() {
    due = find_due(database.state(), Clock.now(), cursor)
    if due.items.is_empty() {
      cursor = due.next else ""
      _ = tasks.sleep(if due.next is none { pause } else { pause_between_reads })
      continue
    }

    if due.next is none { cursor = "" }
    is_saved = take_turn((state, tx) => step(edit state, edit tx, due.items))
    if not is_saved { cursor = due.next else "" }
  }
}

// Returns false if the change failed, once it has logged that and paused.
fn take_turn(step: saved_state.Edit<State>) -> Bool {
  started = Clock.monotonic()
  has_deleted = database.change(rules.no_caller(), (state, tx) => {
    count_before = state.segments.size()
    step(edit state, edit tx)
    state.segments.size() < count_before
  }) catch e {
    Log.line("couldn't expire some footage: {e}")
    _ = tasks.sleep(pause_after_failure)
    return false
  }

  // The store holds up a host's uploads for as long as it has files of theirs to delete, so a turn
  // that deletes any is followed by time to catch up. That's longer if the disk is slow.
  took = Clock.monotonic() - started
  if has_deleted { _ = tasks.sleep(max(pause, took * 8)) }
  true
}
