import tasks
import server/scenarios { anonymous, kill, start, stored_rows, wait }
import ./scene {
  Damage, ann_and_sue, damage_video, go_live, is_refused, new_studio, open_dispute, pass, record,
  send, send_bytes, watch, with_day_holds, with_server,
}

with scenarios

test "the same segment sent twice is saved once" {
  with_server(() => {
    studio = new_studio("ann")
    (first, second) = (send(studio.main, 0, 2), send(studio.main, 0, 2))
    expect first.status() == 201 and second.status() == 200 and first.body == second.body
    expect stored_rows("segments").size == 1
  })
}

test "an encoder can't overlap its own footage, but can fill a gap in it" {
  with_server(() => {
    studio = new_studio("ann")
    record(studio.main, [10, 20])
    record(studio.main, [30, 40])
    for (from, to) in [(5, 11), (10, 20), (10, 15), (12, 18), (19, 25), (0, 50), (20, 31)] {
      expect send_bytes(studio.main, from, to, "other").text_at("error") == "overlap"
    }

    record(studio.main, [20, 30])
    record(studio.spare, [5, 35])
    record(go_live(studio.host).main, [10, 20])
  })
}

test "a segment needs bytes, and times that are in order and in range" {
  with_server(() => {
    studio = new_studio("ann")
    expect send_bytes(studio.main, 0, 2, "").status() == 400
    for (from, to) in [(2, 2), (3, 2), (-1, 2), (0, 1 << 53)] {
      expect send(studio.main, from, to).status() == 400
    }
  })
}

test "a segment with a wildly wrong end is refused, and hides no gap" {
  with_server(() => {
    studio = new_studio("ann")
    record(studio.main, [0, 60_000])
    for (from, to) in [(60_000, 120_001), (0, 1_799_353_200_000)] {
      refused = send(studio.main, from, to)
      expect refused.status() == 400 and refused.text_at("error") == "too_long"
    }

    record(studio.main, [60_000, 64_000])
    clip = anonymous().get(studio.mark("tea", 0, 200_000))
    expect clip.int_at("playlist.covered_ms") == 64_000 and clip.int_at("playlist.switches") == 0
    expect clip.json_at("playlist.gaps") == `[{"start_ms":64000,"end_ms":200000}]`
  })
}

test "of two overlapping uploads at once, only one is saved" {
  with_server(() => {
    studio = new_studio("ann")
    statuses =
      simulate(only: [], () => tasks.map_index(2, i => send(studio.main, i, i + 2).status()))
    expect statuses.sorted() == [201, 409]
  })
}

test "a stretch plays across both encoders, and states its gaps" {
  with_server(() => {
    studio = new_studio("ann")
    record(studio.main, [0, 10, 20, 30])
    record(studio.spare, [20, 35, 45])
    record(studio.spare, [50, 60, 70])
    record(go_live(studio.host).main, [45, 50])

    reply = scene.preview(studio.host, studio.stream, 15, 60)
    expect watch(studio.host, reply, "")
      == "<ann-main 10-20><ann-spare 20-35><ann-spare 35-45><ann-spare 50-60>"
    expect reply.json_at("gaps") == `[{"start_ms":45,"end_ms":50}]`
    expect reply.int_at("covered_ms") == 40 and reply.int_at("switches") == 1
    expect reply.text_at("segments.0.encoder") == "main"
    expect reply.int_at("segments.0.start_ms") == 10 and reply.int_at("segments.0.end_ms") == 20
  })
}

test "the two encoders' footage stays apart at the ends of the timeline" {
  with_server(() => {
    (studio, last) = (new_studio("ann"), (1 << 53) - 1)
    record(studio.main, [last - 1, last])
    record(studio.spare, [0, 1])
    play = scene.preview(studio.host, studio.stream, 0, last)
    expect watch(studio.host, play, "") == "<ann-spare 0-1><ann-main {last - 1}-{last}>"
    expect scene.preview(studio.host, studio.stream, 1, last - 1).int_at("segments.size") == 0
  })
}

test "a host can't fetch another's segment, even through a stream of their own" {
  with_server(() => {
    (ann, bo) = (new_studio("ann"), new_studio("bo"))
    id = send(ann.main, 0, 2).text_at("id")
    expect bo.host.get("/streams/{ann.stream}/segments/{id}").status() == 404
    expect bo.host.get("/streams/{bo.stream}/segments/{id}").status() == 404
  })
}

// This runs with a crash, a power loss, a full disk or a failed sync at each write in turn.
test "whatever fails, an acknowledged segment is kept and a retry doesn't save it twice" {
  set_time_limit(5m)
  with_server(() => {
    studio = new_studio("ann")
    replies = simulate(() => tasks.map_index(2, i => send(studio.main, i, i + 1)))
    for i, reply in replies {
      retry = send(studio.main, i, i + 1).status()
      expect retry == 200 or (retry == 201 and reply.end is not :status(201))
    }

    expect watch(studio.host, scene.preview(studio.host, studio.stream, 0, 2), "")
      == "<ann-main 0-1><ann-main 1-2>"
  })
}

test "a resend mends a segment whose video was changed, cut short or removed" {
  with_day_holds(() => {
    (studio, sue) = ann_and_sue()
    videos = ["<video 0>", "<video 1>", "<video 2>"]
    start(["HOST_QUOTA=27"])
    receipts = List.filled_by(
      3,
      at => send_bytes(studio.main, 4_000 * at, 4_000 * (at + 1), videos[at]).body,
    )
    clip = studio.mark("tea", 0, 12_000)
    dispute = open_dispute(sue, clip)
    (played, evidence) = (anonymous().get(clip), sue.get(dispute).body)

    kill()
    for at, damage in Damage.all { damage_video(videos[at], damage) }
    start([])
    for at in 0..3 {
      expect anonymous().get(played.text_at("playlist.segments.{at}.url")).status() == 503
    }

    expect is_refused(send_bytes(studio.main, 0, 4_000, "<other 0>"), 409, "overlap")
    for at, video in videos {
      resent = send_bytes(studio.main, 4_000 * at, 4_000 * (at + 1), video)
      expect resent.status() == 200 and resent.body == receipts[at]
    }

    for _ in 0..2 {
      expect watch(anonymous(), played) == videos.join("") and sue.get(dispute).body == evidence
      expect is_refused(send_bytes(studio.spare, 0, 1, "a"), 403, "over_quota")
      kill()
      start([])
    }

    start(["HOST_QUOTA=28"])
    expect send_bytes(studio.spare, 0, 1, "a").status() == 201
  })
}

test "an upload isn't acknowledged just because its idempotency key was, before it expired" {
  with_day_holds(() => {
    studio = new_studio("ann")
    encoder = studio.main.with_header("idempotency-key", "k")
    for _ in 0..2 {
      id = send(encoder, 0, 1).text_at("id")
      expect studio.host.get("/streams/{studio.stream}/segments/{id}").body == "<ann-main 0-1>"
      pass(2h)
    }
  })
}

test "whatever fails, an acknowledged resend has mended its segment, and none harms a sound one" {
  set_time_limit(5m)
  with_server(() => {
    studio = new_studio("ann")
    links = List.filled_by(
      2,
      at => "/streams/{studio.stream}/segments/{send(studio.main, at, at + 1).text_at("id")}",
    )
    damage_video("<ann-main 0-1>", :changed)
    replies = simulate(() => tasks.map_index(2, at => send(studio.main, at, at + 1)))
    wait(1m)
    if replies[0].end is not :status(200) { expect send(studio.main, 0, 1).status() == 200 }
    expect links.map(link => studio.host.get(link).body) == ["<ann-main 0-1>", "<ann-main 1-2>"]
  })
}

test "a segment plays while it's being resent, and is stored once afterward" (_run: u8) {
  set_time_limit(2m)
  with_server(() => {
    studio = new_studio("ann")
    record(studio.main, [0, 1])
    link = anonymous().get(studio.mark("tea", 0, 1)).text_at("playlist.segments.0.url")
    _ = simulate(only: [], () => tasks.map_index(4, task => {
      for _ in 0..5 {
        if task < 2 {
          expect send(studio.main, 0, 1).status() == 200
        } else {
          expect anonymous().get(link).body == "<ann-main 0-1>"
        }
      }
    }))

    wait(1m)
    expect scenarios.count_files_containing("<ann-main 0-1>") == 1
  })
}

test "uploads ignore their idempotency key" {
  with_day_holds(() => {
    encoder = new_studio("ann").main.with_header("idempotency-key", "k")
    (first, again) = (send(encoder, 0, 4_000), send(encoder, 0, 4_000))
    next = send(encoder, 4_000, 8_000)
    expect first.status() == 201
    expect again.status() == 200 and again.text_at("id") == first.text_at("id")
    expect next.status() == 201 and next.text_at("id") != first.text_at("id")
  })
}
