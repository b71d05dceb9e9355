// The stored data, and the rules that it follows. Rows are kept in memory, and each change is
// synced to a log on disk before its response is sent.
import server/saved_state { Tx }
import server/store

const max_streams_per_host = 100_000

pub type Title = Text where 1 <= it.char_count() <= 200

pub data Stream { host: Text, title: Title }
pub data StreamIndexes { host: store.Index<Text> }

pub StreamIndexes is store.Indexes<Text, Stream> {
  fn add_keys(edit self, _id: Text, stream: Stream) { @host.add(stream.host) }
}

pub type State {
  pub streams: store.Table<Text, Stream, store.InMemory, StreamIndexes> = store.Table(),
}

pub State is store.Tables

pub const database = saved_state.Database<State>.new()

pub State is saved_state.Stored {
  keeps_members = true

  // This runs after every change, whichever route or job made it. If a rule is broken, nothing is
  // saved.
  fn rules(before: State, after: State, edit tx: Tx) {
    State { streams: _ } = after  // A new table won't compile until it's listed here.
    stream_rules(before, after, edit tx)
  }
}

fn stream_rules(before: State, after: State, edit tx: Tx) {
  only_added = after.streams.all_changes(before.streams, (_, was, now) => {
    was is none and now is some(stream) and stream.host == tx.user_id
  })

  tx.guard_rule("a stream is added by its host, and never changed", only_added)

  within_quota = after.streams.all_new_values(
    before.streams,
    stream => stream.host,
    host => {
      after.streams.count_by(it => it.host, host) <= max_streams_per_host
    },
  )

  tx.guard_rule("a host's streams are limited", within_quota, message: "You have too many streams.")
}
