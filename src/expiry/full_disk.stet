// A full disk leaves the store only a small reserve, which disputes and deletions depend on. Even
// removing a row draws on it, and any number of holds may end. So their rows wait until there's
// room, and meanwhile their footage is freed without saving anything but its deletion.
part of expiry

// This is a few times the reserve, which the store sets aside again as space is freed.
const least_room = 4 << 20

// Each release that's waiting also needs about this much, to record that it has finished.
const room_per_release = 512

// If the disk doesn't say, holds end in the usual way.
fn is_disk_full() -> Bool {
  folder = io.Folder.open_to_read(database.upload_folder().path) catch e {
    Log.line("couldn't tell whether the disk is full: {e}")
    return false
  }

  needed = least_room + room_per_release * database.state().releases.size()
  Disk.free_space(folder.handle) is :ok(bytes) and bytes < needed
}

fn removable_holds(state: State, now: Moment, cursor: Str) -> store.Page<Text> {
  due = due_holds(state, now, cursor)
  if not due.items.is_empty() and is_disk_full() { store.Page {} } else { due }
}

// Nothing records what's been looked at, so this starts again each time, after a rest.
fn free_while_full() {
  while not tasks.is_canceled() {
    started = Clock.monotonic()
    has_ended = database.state().holds.all_by(it => it.ends).through(Clock.now()).count() > 0
    if has_ended and is_disk_full() { free_stretches(ended_stretches()) }
    _ = tasks.sleep(min(1s + (Clock.monotonic() - started) * 8, 1m))
  }
}

// For each stream, a stretch that has all of its holds that are waiting to be removed.
fn ended_stretches() -> Map<Text, Span> {
  var stretches = Map<Text, Span>(), cursor = ""
  while not tasks.is_canceled() {
    state = database.state()
    due = due_holds(state, Clock.now(), cursor)
    for (_, hold) in state.holds.get_all(due.items) {
      edit span = stretches.get_or_insert(hold.clip.stream, hold.clip.span)
      span = span.joined(hold.clip.span)
    }

    cursor = due.next else break
    _ = tasks.yield_now()
  }

  stretches
}

// Tracks take turns as their releases would, until there's room for those.
fn free_stretches(stretches: Map<Text, Span>) {
  var waiting = Deque<(Text, Encoder, Span)>()
  for stream, span in stretches {
    for encoder in Encoder.all { waiting.push_back((stream, encoder, span)) }
  }

  while not tasks.is_canceled() and is_disk_full() {
    (stream, encoder, span) = waiting.pop_front() else return
    Survey { unneeded, rest } = survey(database.state(), stream, encoder, span, Clock.now())
    if rest is some(later) { waiting.push_back((stream, encoder, later)) }
    if unneeded.is_empty() {
      _ = tasks.sleep(pause_between_reads)
      continue
    }

    _ = take_turn((state, tx) => expire_within(edit state, edit tx, unneeded, release_budget))
  }
}
