// The holds that corrections start. clips.tests has what a correction does to the clip itself.
import tasks
import server/scenarios { anonymous, kill, move_clock, start, stored_rows, wait }
import ./scene {
  ann_and_sue, close_dispute, correct_clip, expect_gone, held, is_refused, listed, new_studio,
  open_dispute, pass, record, restore_clip, times_at, watch, with_day_holds, without_holds,
}

with scenarios

test "footage that a correction cuts is held, and support can find and dispute it" {
  is_disputed = each(false, true)
  with_day_holds(() => {
    (studio, sue) = ann_and_sue()
    record(studio.main, [0, 10, 20])
    clip = studio.mark("tea", 0, 1_000)
    pass(2h)
    link = anonymous().get(clip).text_at("playlist.segments.1.url")
    for _ in 0..2 {
      expect correct_clip(studio.host, clip, 0, 10).status() == 200
    }

    expect anonymous().get(link).status() == 404
    record(studio.main, [20, 30])

    kill()
    start([])
    pass(23h)
    found = sue.get("/withdrawn?product=tea")
    [earlier] = listed(found) else panic("there should be one hold")
    expect "/clips/{found.text_at("items.0.corrected_clip")}" == clip
    expect "/clips/{sue.get(held(earlier)).text_at("corrected_clip")}" == clip
    expect times_at(found, "items.0.clip.") == (0, 1_000)
    expect watch(sue, sue.get(held(earlier))) == "<ann-main 0-10><ann-main 10-20>"
    expect anonymous().get(earlier).status() == 404 and stored_rows("segments").size == 2
    expect is_refused(restore_clip(studio.host, earlier), 409, "corrected")
    expect is_refused(restore_clip(sue, earlier), 403, "wrong_role")
    expect correct_clip(studio.host, earlier, 0, 5).status() == 404

    opened = if is_disputed { some(open_dispute(sue, earlier)) } else { none }
    pass(1h)
    expect_gone(studio, sue, earlier)
    if opened is some(dispute) {
      expect watch(sue, sue.get(dispute)) == "<ann-main 0-10><ann-main 10-20>"
      expect close_dispute(sue, dispute).status() == 200
      wait(10s)
    }

    expect stored_rows("segments").size == 1
    expect watch(anonymous(), anonymous().get(clip)) == "<ann-main 0-10>"
  })
}

test "each cut gets a whole hold, which no later correction or withdrawal changes" {
  with_day_holds(() => {
    (studio, sue) = ann_and_sue()
    record(studio.spare, [0, 10])
    clip = studio.mark("tea", 0, 10)
    expect correct_clip(studio.host, clip, 50, 60).status() == 200
    first = held(listed(sue.get("/withdrawn?product=tea"))[0])
    as_cut = sue.get(first).body

    pass(20h)
    for from in [0, 50] {
      expect correct_clip(studio.host, clip, from, 60).status() == 200
    }

    expect studio.host.delete(clip).status() == 204 and sue.get(first).body == as_cut
    expect not sue.get(held(clip)).contains("corrected_clip")

    pass(23h)
    [withdrawn, second] = listed(sue.get("/withdrawn?product=tea")) else panic("not two holds")
    expect withdrawn == clip and watch(sue, sue.get(held(second))) == "<ann-spare 0-10>"
    pass(1h)
    expect stored_rows("segments").is_empty()
  })
}

test "a stream holds 2,000 corrections apart from its clips, and then refuses only another cut" {
  set_time_limit(5m)
  with_day_holds(() => {
    studio = new_studio("ann")
    record(studio.main, [0, 10, 20, 30])
    var clip = ""
    for _ in 0..2_000 {
      clip = studio.mark("tea", 0, 30)
      expect correct_clip(studio.host, clip, 0, 20).status() == 200
    }

    expect is_refused(correct_clip(studio.host, clip, 0, 10), 409, "conflict")
    expect times_at(anonymous().get(clip)) == (0, 20)
    expect correct_clip(studio.host, clip, 9, 21).status() == 200
    expect studio.host.delete(clip).status() == 204
    expect restore_clip(studio.host, clip).status() == 200

    move_clock(24h)
    expect correct_clip(studio.host, clip, 0, 10).status() == 200
  })
}

test "with HOLD=0, corrections in quick succession free just the footage that they cut" {
  without_holds(() => {
    studio = new_studio("ann")
    record(studio.main, List.filled_by(201, at => at))
    clip = studio.mark("tea", 0, 200)
    pass(72h)
    for (from, to) in [(0, 120), (60, 120), (70, 110)] {
      expect correct_clip(studio.host, clip, from, to).status() == 200
    }

    is_withdrawn = each(false, true)
    if is_withdrawn { expect studio.host.delete(clip).status() == 204 }
    wait(10s)
    expect stored_rows("segments").size == if is_withdrawn { 0 } else { 40 }
    expect stored_rows("holds").is_empty() and stored_rows("releases").is_empty()
  })
}

test "whatever fails, support finds the footage of a clip that's corrected and withdrawn at once" {
  set_time_limit(5m)
  with_day_holds(() => {
    (studio, sue) = ann_and_sue()
    record(studio.main, [0, 10, 20])
    clip = studio.mark("tea", 0, 20)
    pass(2h)
    _ = simulate(
      () => tasks.all(
        () => correct_clip(studio.host, clip, 0, 10),
        () => correct_clip(studio.host, clip, 10, 20),
        () => sue.delete(clip),
      )
    )

    wait(2m)
    paths = listed(sue.get("/withdrawn?product=tea")).map(it => held(it)) + [clip]
    found = paths.map(path => sue.get(path)).filter(reply => reply.status() == 200)
    expect found.count(reply => watch(sue, reply) == "<ann-main 0-10><ann-main 10-20>") == 1
  })
}

test "corrections that only a dispute keeps aren't listed, and don't count toward the 2,000" {
  set_time_limit(5m)
  with_day_holds(() => {
    (studio, sue) = ann_and_sue()
    clip = studio.mark("tea", 0, 8_000)
    record(studio.main, [0, 4_000, 8_000])
    for _ in 0..2_000 {
      for from in [4_000, 0] {
        expect correct_clip(studio.host, clip, from, 8_000).status() == 200
      }
    }

    expect is_refused(correct_clip(studio.host, clip, 4_000, 8_000), 409, "conflict")
    _ = open_dispute(sue, clip)

    pass(25h)
    withdrawn = "/streams/{studio.stream}/withdrawn"
    expect studio.host.get(withdrawn).body == `{"items":[],"next":null}`
    expect correct_clip(studio.host, clip, 4_000, 8_000).status() == 200
    page = studio.host.get("{withdrawn}?limit=1")
    expect listed(page).size == 1 and page.json_at("next") == "null"
  })
}
