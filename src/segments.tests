import tasks
import server/scenarios { stored_rows }
import ./scene { go_live, hire, record, send, send_bytes, with_server }

with scenarios

test "the same segment sent twice is saved once" {
  with_server(() => {
    studio = go_live(hire("ann", "host").client)
    (first, second) = (send(studio.main, 0, 2), send(studio.main, 0, 2))
    expect first.status() == 201 and second.status() == 200 and first.body == second.body
    expect stored_rows("segments").size == 1
  })
}

test "an encoder can't overlap its own footage, but can fill a gap in it" {
  with_server(() => {
    studio = go_live(hire("ann", "host").client)
    record(studio.main, [10, 20])
    record(studio.main, [30, 40])
    for (start, end) in [(5, 11), (10, 20), (10, 15), (12, 18), (19, 25), (0, 50), (20, 31)] {
      expect send_bytes(studio.main, start, end, "other").text_at("error") == "overlap"
    }

    record(studio.main, [20, 30])
    record(studio.spare, [5, 35])
    record(go_live(studio.host).main, [10, 20])
  })
}

test "a segment needs bytes, and times that are in order and in range" {
  with_server(() => {
    studio = go_live(hire("ann", "host").client)
    expect send_bytes(studio.main, 0, 2, "").status() == 400
    for (start, end) in [(2, 2), (3, 2), (-1, 2), (0, 1 << 53)] {
      expect send(studio.main, start, end).status() == 400
    }
  })
}

test "of two overlapping uploads at once, only one is saved" {
  with_server(() => {
    studio = go_live(hire("ann", "host").client)
    statuses =
      simulate(only: [], () => tasks.map_index(2, i => send(studio.main, i, i + 2).status()))
    expect statuses.sorted() == [201, 409]
  })
}
