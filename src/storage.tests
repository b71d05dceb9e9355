// What happens when a host's quota, or the server's disk, runs out.
import json
import tasks
import server/scenarios {
  TestClient, anonymous, count_files_containing, kill, start, stored_rows, wait,
}
import ./scene {
  ann_and_sue, close_dispute, correct_clip, go_live, held, hire, is_refused, let_footage_expire,
  new_studio, open_dispute, pass, record, restore_clip, send_bytes, set_free_space, try_to_dispute,
  watch, with_day_holds, with_server, with_settings, without_holds,
}

with scenarios

fn restart_with_quota(bytes: Int) {
  kill()
  start(["HOST_QUOTA={bytes}"])
}

test "a host's quota counts all of their streams and encoders, to the byte, and nobody else's" {
  with_server(() => {
    ann = hire("ann", "host").client
    (first, second, others) = (go_live(ann), go_live(ann), new_studio("bo"))
    restart_with_quota(10)
    expect send_bytes(first.main, 0, 1, "1234").status() == 201
    expect send_bytes(first.spare, 0, 1, "5678").status() == 201

    refused = send_bytes(second.main, 0, 1, "abc")
    expect refused.status() == 403 and refused.text_at("error") == "over_quota"
    expect send_bytes(second.main, 0, 1, "ab").status() == 201

    restart_with_quota(10)
    expect send_bytes(second.main, 1, 2, "c").status() == 403
    expect send_bytes(others.main, 0, 1, "0123456789").status() == 201
    expect stored_rows("segments").size == 4
  })
}

test "an encoder's retry is acknowledged even if the first try used up the quota" {
  with_server(() => {
    studio = new_studio("ann")
    restart_with_quota(4)
    expect send_bytes(studio.main, 0, 1, "1234").status() == 201
    expect send_bytes(studio.main, 0, 1, "1234").status() == 200
  })
}

test "a resend is acknowledged even if the quota has since been lowered" {
  quota = each(4, 7)
  with_server(() => {
    studio = new_studio("ann")
    for at in 0..2 {
      expect send_bytes(studio.main, at, at + 1, "1234").status() == 201
    }

    restart_with_quota(quota)
    expect send_bytes(studio.main, 0, 1, "1234").status() == 200
  })
}

test "footage that expires makes room in the quota, and footage that's kept doesn't" {
  without_holds(() => {
    studio = new_studio("ann")
    restart_with_quota(10)
    expect send_bytes(studio.main, 0, 1, "marked").status() == 201
    expect send_bytes(studio.main, 1, 2, "idle").status() == 201
    clip = studio.mark("tea", 0, 1)
    expect send_bytes(studio.main, 2, 3, "a").status() == 403

    let_footage_expire()
    expect send_bytes(studio.main, 2, 3, "abcde").status() == 403
    expect send_bytes(studio.main, 2, 3, "abcd").status() == 201

    expect studio.host.delete(clip).status() == 204
    wait(10s)
    expect send_bytes(studio.main, 3, 4, "efghij").status() == 201
  })
}

test "a held clip counts against the quota and the limit of clips, until its hold is over" {
  set_time_limit(2m)
  with_day_holds(() => {
    studio = new_studio("ann")
    restart_with_quota(1 << 20)
    for _ in 1..2_000 { _ = studio.mark("wok", 100, 101) }
    clip = studio.mark("tea", 0, 4)
    for at in 0..4 {
      expect send_bytes(studio.main, at, at + 1, "{at}".repeat(250_000)).status() == 201
    }

    pass(2h)
    expect studio.host.delete(clip).status() == 204
    fifth = "4".repeat(250_000)
    expect is_refused(studio.try_to_mark("tea", 4, 5), 409, "conflict")
    expect is_refused(send_bytes(studio.main, 4, 5, fifth), 403, "over_quota")
    expect restore_clip(studio.host, clip).status() == 200
    expect studio.host.delete(clip).status() == 204

    pass(25h)
    expect studio.try_to_mark("tea", 4, 5).status() == 201
    expect send_bytes(studio.main, 4, 5, fifth).status() == 201
  })
}

test "after downtime, a host's overdue footage makes room in their quota at once" {
  set_time_limit(2m)
  with_server(() => {
    (bo, ann) = (new_studio("bo"), new_studio("ann"))
    record(bo.main, List.filled_by(301, at => at))
    for at in 0..5 {
      expect send_bytes(ann.main, at, at + 1, "12").status() == 201
    }

    clip = ann.mark("tea", 0, 1)
    kill()
    scenarios.move_clock(72h)
    start(["HOST_QUOTA=10"])

    expect send_bytes(ann.spare, 10, 11, "abcde").status() == 201
    expect watch(anonymous(), anonymous().get(clip)) == "12"
  })
}

test "of two uploads at once that each fit the quota's last room, only one is saved" {
  with_server(() => {
    studio = new_studio("ann")
    restart_with_quota(10)
    expect send_bytes(studio.main, 0, 1, "123456").status() == 201
    encoders = [studio.main, studio.spare]
    statuses = simulate(
      only: [],
      () => tasks.map_index(2, i => send_bytes(encoders[i], 1, 2, "{i}{i}{i}").status()),
    )
    expect statuses.sorted() == [201, 403]
  })
}

// Leaves no free space, and then uses up the room that the store's journal had set aside.
fn fill_disk(host: TestClient) {
  set_free_space(0)
  body = json.object().put("title", "满".repeat(200)).finish()
  for _ in 0..5_000 {
    status = host.post("/streams", body).status()
    if status == 507 { return }
    expect status == 201
  }

  panic("the disk never filled")
}

test "with the disk nearly full, a clip can be disputed and withdrawn, and its footage freed" {
  without_holds(() => {
    (studio, sue) = ann_and_sue()
    record(studio.main, [0, 10])
    clip = studio.mark("tea", 0, 10)
    let_footage_expire()
    fill_disk(studio.host)
    expect send_bytes(studio.main, 10, 20, "video").status() == 507

    dispute = open_dispute(sue, clip)
    expect studio.host.delete(clip).status() == 204
    wait(10s)
    expect watch(sue, sue.get(dispute)) == "<ann-main 0-10>"

    expect close_dispute(sue, dispute).status() == 200
    wait(1m)
    expect stored_rows("segments").is_empty() and count_files_containing("<ann-main 0-10>") == 0
  })
}

test "with the disk nearly full, holds begin, are disputed and end, but a restore is refused" {
  set_time_limit(2m)
  product = "t".repeat(each(1, 200))
  with_day_holds(() => {
    (studio, sue) = ann_and_sue()
    record(studio.main, List.filled_by(61, at => at))
    clips = List.filled_by(60, at => studio.mark(product, at, at + 1))
    pass(2h)
    fill_disk(studio.host)

    expect sue.delete(clips[0]).status() == 204
    for clip in clips[1..] { expect studio.host.delete(clip).status() == 204 }
    expect studio.try_to_mark("tea", 1, 2).status() == 507
    expect restore_clip(sue, clips[0]).status() == 507
    expect restore_clip(studio.host, clips[1]).status() == 507
    expect watch(sue, sue.get(held(clips[1]))) == "<ann-main 1-2>"
    dispute = open_dispute(sue, clips[1])

    pass(24h)
    wait(2m)
    expect stored_rows("segments").size == 1 and watch(sue, sue.get(dispute)) == "<ann-main 1-2>"
  })
}

test "with the disk nearly full, a correction is refused, whichever way it goes" {
  set_time_limit(2m)
  (product, hold) = ("t".repeat(each(1, 200)), each("0", "24h"))
  with_settings(["HOLD={hold}"], () => {
    studio = new_studio("ann")
    record(studio.main, [0, 10, 20])
    clip = studio.mark(product, 0, 1 << 40)
    marked = anonymous().get(clip).body
    fill_disk(studio.host)
    for end in [1 << 50, (1 << 40) + 1, 20, 10, 1 << 40] {
      expect correct_clip(studio.host, clip, 0, end).status() == 507
      expect anonymous().get(clip).body == marked
    }
  })
}

test "with the disk nearly full, a whole stream's holds end together and free their footage" {
  set_time_limit(5m)
  with_day_holds(() => {
    studio = new_studio("ann")
    record(studio.main, [1_999, 2_000])  // Only the last to end frees any space.
    for at in 0..2_000 {
      expect studio.host.delete(studio.mark("tea", at, at + 1)).status() == 204
    }

    pass(2h)
    fill_disk(studio.host)
    pass(24h)
    wait(5m)
    for table in ["releases", "segments"] { expect stored_rows(table).size == 0 }

    set_free_space(10 << 20)  // The holds' rows wait for this.
    wait(10s)
    for table in ["holds", "releases", "segments"] { expect stored_rows(table).size == 0 }
  })
}

// Ann's holds have just begun, and her live clips need all of her footage. They end on a full disk,
// two hours before Bo's does.
fn outlast_holds_on_full_disk(anns_clip: Str) {
  (bo, sue) = (new_studio("bo"), hire("sue", "support").client)
  (anns_segments, clip) = (stored_rows("segments").map(it => it.key), bo.mark("wok", 0, 1_000_000))
  for at in 0..75 {
    expect send_bytes(bo.main, 4_000 * at, 4_000 * (at + 1), "b".repeat(500_000)).status() == 201
  }

  pass(2h)
  expect bo.host.delete(clip).status() == 204
  set_free_space(0)
  pass(23h)
  wait(3m)
  expect try_to_dispute(sue, anns_clip).status() == 201

  start([])  // After a crash, the store would need room to copy its journal.
  pass(2h)
  expect stored_rows("segments").map(it => it.key) == anns_segments
  wait(1m)
  expect stored_rows("holds").is_empty() and send_bytes(bo.main, 0, 1, "video").status() == 201
}

test "on a full disk, the end of a long clip's held corrections stops no dispute or deletion" {
  set_time_limit(5m)
  with_day_holds(() => {
    ann = new_studio("ann")
    clip = ann.mark("tea", 0, 3_600_000)
    for encoder in [ann.main, ann.spare] { record(encoder, List.filled_by(901, at => 4_000 * at)) }
    for at in 1..=2_000 {
      expect correct_clip(ann.host, clip, at % 2 * 4_000, 3_600_000).status() == 200
    }

    outlast_holds_on_full_disk(clip)
  })
}

test "on a full disk, so many holds may end that the reserve couldn't even record their removal" {
  set_time_limit(15m)
  with_day_holds(() => {
    ann = hire("ann", "host").client
    var clip = ""
    for _ in 0..16 {
      studio = go_live(ann)
      record(studio.main, [0, 1, 2])
      clip = studio.mark("tea", 0, 1)
      for at in 1..=2_000 {
        expect correct_clip(ann, clip, at % 2, at % 2 + 1).status() == 200
      }

      expect correct_clip(ann, clip, 0, 2).status() == 200
    }

    outlast_holds_on_full_disk(clip)
  })
}

test "with the disk nearly full, a withdrawal frees a clip that's long or ends in a gap" {
  set_time_limit(2m)
  (segment_count, end) = each((1, 2), (250, 250))  // Each takes more than one step to release.
  without_holds(() => {
    studio = new_studio("ann")
    record(studio.main, List.filled_by(segment_count + 1, at => at))
    clip = studio.mark("tea", 0, end)
    let_footage_expire()
    fill_disk(studio.host)

    expect studio.host.delete(clip).status() == 204
    wait(2m)
    expect stored_rows("segments").is_empty() and stored_rows("releases").is_empty()
  })
}

test "with the disk nearly full, a release gets past footage that another clip needs" {
  set_time_limit(2m)
  without_holds(() => {
    studio = new_studio("ann")
    record(studio.main, List.filled_by(111, at => at))
    (whole, _) = (studio.mark("tea", 0, 110), studio.mark("wok", 0, 105))
    let_footage_expire()
    fill_disk(studio.host)

    expect studio.host.delete(whole).status() == 204
    wait(2m)
    expect stored_rows("segments").size == 105 and stored_rows("releases").is_empty()
  })
}

test "with the disk nearly full, unmarked footage still expires from behind a clip's" {
  set_time_limit(2m)
  with_server(() => {
    studio = new_studio("ann")
    record(studio.main, List.filled_by(151, at => at))
    clip = studio.mark("tea", 0, 149)
    fill_disk(studio.host)

    let_footage_expire()
    wait(2m)
    expect stored_rows("segments").size == 149
    expect anonymous().get(clip).json_at("playlist.gaps") == "[]"
  })
}

test "a quota that's too large to count is refused as a bad setting" {
  with_server(() => {
    studio = new_studio("ann")
    restart_with_quota(1 << 56)
    record(studio.main, [0, 10])

    kill()
    since = scenarios.checkpoint()
    start(["HOST_QUOTA={(1 << 56) + 1}"])
    expect since.exit_codes() == [2] and since.was_logged("HOST_QUOTA has to be a size")
  })
}
