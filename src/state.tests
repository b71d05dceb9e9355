// These tests break each rule in `State.rules` on purpose. The routes never do, so nothing else
// would notice if a rule were weakened or removed.

// Ann hosts the stream "s".
fn sample() -> State {
  var state = State {}
  state.streams.insert("s", stream_of("ann"))
  state
}

fn stream_of(host: Str) -> Stream { Stream { host, title: "Sale" } }

fn is_allowed(before: State, user_id: Str, make_edit: fn(edit State)) -> Bool {
  var after = copy before, tx = saved_state.fake_tx(user_id, Moment.epoch())
  make_edit(edit after)
  saved_state.run_rules(before, after, edit tx)
  tx.broken_rule is none
}

test "a stream is added by its host, and never changed" {
  expect is_allowed(sample(), "bo", state => state.streams.put("t", stream_of("bo")))
  expect not is_allowed(sample(), "bo", state => state.streams.put("t", stream_of("ann")))
  expect not is_allowed(sample(), "bo", state => state.streams.put("s", stream_of("bo")))
  expect not is_allowed(sample(), "ann", state => state.streams.remove("s"))
}

test "a host has at most 100,000 streams" {
  var before = sample()
  for i in 2..100_000 { before.streams.insert("{i}", stream_of("ann")) }
  expect is_allowed(before, "ann", state => state.streams.insert("last", stream_of("ann")))
  before.streams.insert("last", stream_of("ann"))
  expect not is_allowed(before, "ann", state => state.streams.insert("extra", stream_of("ann")))
}
