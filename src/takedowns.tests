// What a takedown blocks, and who may restore it.
import server/scenarios { anonymous, kill, move_clock, start, stored_rows }
import ./scene {
  ann_and_sue, correct_clip, give_role, go_live, held, hire, is_refused, logged_in, new_studio,
  pass, record, restore_clip, times_at, watch, with_day_holds,
}

with scenarios

test "anyone in support restores a takedown, except the former host of its stream" {
  with_day_holds(() => {
    (ann, sue) = (hire("ann", "host"), hire("sue", "support").client)
    studio = go_live(ann.client)
    (withdrawn, taken_down) = (studio.mark("tea", 0, 10), studio.mark("tea", 10, 20))
    expect ann.client.delete(withdrawn).status() == 204 and sue.delete(taken_down).status() == 204
    expect give_role(logged_in("admin"), ann, "support").status() == 204
    for clip in [withdrawn, taken_down] {
      expect is_refused(restore_clip(ann.client, clip), 403, "own_clip")
    }

    expect restore_clip(hire("sam", "support").client, taken_down).status() == 200
  })
}

test "a host can't publish a moment of a taken-down clip until support has restored it" {
  with_day_holds(() => {
    (ann, sue, admin) = (hire("ann", "host"), hire("sue", "support").client, logged_in("admin"))
    studio = go_live(ann.client)
    record(studio.main, [4_000, 8_000])
    (x, y) = (studio.mark("tea", 4_000, 8_000), studio.mark("tea", 0, 6_000))
    expect sue.delete(x).status() == 204
    expect sue.get(held(x)).json_at("taken_down") == "true" and anonymous().get(y).status() == 200

    expect is_refused(restore_clip(ann.client, x), 409, "taken_down")
    expect is_refused(studio.try_to_mark("wok", 7_999, 9_000), 409, "taken_down")
    expect studio.try_to_mark("wok", 8_000, 9_000).status() == 201
    expect go_live(ann.client).try_to_mark("tea", 4_000, 8_000).status() == 201
    expect ann.client.delete(y).status() == 204
    expect is_refused(restore_clip(ann.client, y), 409, "taken_down")

    expect give_role(admin, ann, "support").status() == 204
    expect is_refused(restore_clip(ann.client, x), 403, "own_clip")
    expect restore_clip(sue, x).status() == 200
    expect give_role(admin, ann, "host").status() == 204
    expect restore_clip(ann.client, y).status() == 200
  })
}

test "a takedown of a generous mark doesn't block the pitches that come after its footage" {
  with_day_holds(() => {
    (studio, sue) = ann_and_sue()
    clip = studio.mark("tea", 1_000, 3_600_000)
    record(studio.main, [0, 4_000])
    record(studio.spare, [2_000, 5_000])
    expect sue.delete(clip).status() == 204
    record(studio.main, [4_000, 8_000])
    record(studio.main, [600_000, 604_000])

    kill()
    start([])
    expect is_refused(studio.try_to_mark("wok", 4_999, 6_000), 409, "taken_down")
    expect studio.try_to_mark("wok", 0, 1_000).status() == 201
    (next, later) = (studio.mark("wok", 5_000, 8_000), studio.mark("wok", 600_000, 604_000))
    expect is_refused(correct_clip(studio.host, next, 4_999, 8_000), 409, "taken_down")
    expect correct_clip(studio.host, next, 5_000, 9_000).status() == 200
    expect times_at(sue.get(held(clip))) == (1_000, 3_600_000)

    pass(2h)
    expect anonymous().get(later).json_at("playlist.gaps") == "[]"
    expect watch(anonymous(), anonymous().get(later)) == "<ann-main 600000-604000>"
  })
}

test "a takedown blocks nothing if it has no footage, and otherwise the gaps before that too" {
  with_day_holds(() => {
    (studio, sue) = ann_and_sue()
    empty = studio.mark("tea", 0, 4_000)
    expect sue.delete(empty).status() == 204
    expect studio.try_to_mark("tea", 0, 4_000).status() == 201
    expect is_refused(restore_clip(studio.host, empty), 409, "taken_down")
    expect restore_clip(hire("bo", "host").client, empty).status() == 404
    expect restore_clip(sue, empty).status() == 200

    record(studio.main, [10_000, 14_000])
    record(studio.main, [20_000, 24_000])
    expect sue.delete(studio.mark("tea", 8_000, 22_000)).status() == 204
    for (from, to) in [(8_000, 8_001), (15_000, 16_000), (21_999, 23_000)] {
      expect is_refused(studio.try_to_mark("tea", from, to), 409, "taken_down")
    }

    expect studio.try_to_mark("tea", 22_000, 23_000).status() == 201
  })
}

test "a correction can't add a moment of a held takedown, but may keep or trim those it has" {
  with_day_holds(() => {
    (studio, sue) = ann_and_sue()
    record(studio.main, [79, 80])
    (beside, inside) = (studio.mark("wok", 0, 10), studio.mark("wok", 50, 70))
    expect sue.delete(studio.mark("tea", 40, 80)).status() == 204
    rows = stored_rows("clips")
    for (clip, from, to) in [
      (beside, 0, 41),
      (beside, 79, 90),
      (beside, 0, 90),
      (inside, 49, 70),
      (inside, 60, 71),
    ] {
      expect is_refused(correct_clip(studio.host, clip, from, to), 409, "taken_down")
    }

    expect stored_rows("clips") == rows
    for (clip, from, to) in [
      (beside, 0, 40),
      (beside, 80, 90),
      (inside, 50, 70),
      (inside, 55, 65),
    ] {
      expect correct_clip(studio.host, clip, from, to).status() == 200
    }

    expect is_refused(correct_clip(studio.host, inside, 50, 70), 409, "taken_down")
    move_clock(24h)
    expect correct_clip(studio.host, inside, 0, 90).status() == 200
  })
}

test "a takedown is the reason given even at the limit of clips, and blocks nothing once it's over" {
  set_time_limit(2m)
  with_day_holds(() => {
    studio = new_studio("ann")
    record(studio.main, [0, 10])
    for _ in 1..2_000 { _ = studio.mark("wok", 100, 101) }
    expect hire("sue", "support").client.delete(studio.mark("tea", 0, 10)).status() == 204
    expect is_refused(studio.try_to_mark("tea", 9, 20), 409, "taken_down")
    expect is_refused(studio.try_to_mark("tea", 10, 20), 409, "conflict")

    move_clock(24h)
    expect studio.try_to_mark("tea", 9, 20).status() == 201
  })
}

test "support restores one of two overlapping takedowns, and the other goes on blocking" {
  with_day_holds(() => {
    (studio, sue) = ann_and_sue()
    record(studio.main, [0, 12_000])
    (x, y) = (studio.mark("tea", 0, 8_000), studio.mark("tea", 4_000, 12_000))
    for clip in [x, y] { expect sue.delete(clip).status() == 204 }
    expect restore_clip(sue, x).status() == 200
    expect anonymous().get(x).int_at("playlist.covered_ms") == 8_000

    expect studio.try_to_mark("tea", 0, 4_000).status() == 201
    expect is_refused(studio.try_to_mark("tea", 3_999, 4_001), 409, "taken_down")
    expect is_refused(correct_clip(studio.host, x, 0, 8_001), 409, "taken_down")

    expect studio.host.delete(x).status() == 204
    expect is_refused(restore_clip(studio.host, x), 409, "taken_down")
    expect is_refused(restore_clip(sue, x), 403, "wrong_role")
  })
}
