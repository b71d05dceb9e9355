import json
import tasks
import server/scenarios { TestClient, anonymous, kill, move_clock, start, stored_rows, wait }
import ./rows { clip_of, dispute_of, segment_of, stream_of }
import ./scene {
  ann_and_sue, close_dispute, correct_clip, footage_of, give_role, go_live, held, hire, is_refused,
  let_footage_expire, logged_in, new_studio, open_dispute, pass, received_at, record, send,
  signed_up, try_to_dispute, watch, with_day_holds, with_server, without_holds,
}
import ./state { Segment }

with scenarios

test "a withdrawn clip's footage lasts until its last dispute is closed, hidden from shoppers" {
  without_holds(() => {
    (ann, sue) = (hire("ann", "host"), hire("sue", "support").client)
    studio = go_live(ann.client)
    record(studio.main, [0, 10, 20, 30])
    clip = studio.mark("tea", 10, 20)
    url = anonymous().get(clip).text_at("playlist.segments.0.url")
    (first, second) = (open_dispute(sue, clip), open_dispute(sue, clip))

    expect studio.host.delete(clip).status() == 204
    expect give_role(logged_in("admin"), ann, "member").status() == 204
    let_footage_expire()
    expect anonymous().get(clip).status() == 404 and anonymous().get(url).status() == 404

    expect close_dispute(sue, first).status() == 200
    wait(10s)
    expect watch(sue, sue.get(second)) == "<ann-main 10-20>"

    expect close_dispute(sue, second).status() == 200
    wait(10s)
    expect stored_rows("segments").is_empty()
  })
}

test "a closed dispute stays on record, and leaves a live clip's footage alone" {
  with_server(() => {
    (studio, sue) = ann_and_sue()
    record(studio.main, [0, 10])
    clip = studio.mark("tea", 0, 10)
    let_footage_expire()
    dispute = open_dispute(sue, clip)
    expect sue.get("/disputes").text_at("items.0.reason") == "说是纯棉"

    expect close_dispute(sue, dispute).status() == 200
    expect close_dispute(sue, dispute).status() == 409
    wait(10s)
    expect watch(anonymous(), anonymous().get(clip)) == "<ann-main 0-10>"
    expect sue.get(dispute).json_at("playlist") == "null"
    expect sue.get("/disputes").int_at("items.size") == 0
    expect sue.get("/disputes?status=closed").text_at("items.0.closed.outcome") == "refunded"
  })
}

test "later uploads don't change what a dispute plays" {
  with_server(() => {
    (studio, sue) = ann_and_sue()
    record(studio.spare, [0, 10])
    clip = studio.mark("tea", 0, 20)
    dispute = open_dispute(sue, clip)

    record(studio.main, [0, 20])
    let_footage_expire()
    expect watch(sue, sue.get(clip)) == "<ann-main 0-20>"
    expect watch(sue, sue.get(dispute)) == "<ann-spare 0-10>"
    expect sue.get(dispute).json_at("playlist.gaps") == `[{"start_ms":10,"end_ms":20}]`
  })
}

test "a dispute lists the footage that its host has covered with a later upload" {
  with_server(() => {
    (studio, sue) = ann_and_sue()
    clip = studio.mark("tea", 0, 8_000)
    record(studio.spare, [0, 4_000, 8_000, 12_000])
    move_clock(1m)
    record(studio.main, [0, 8_000])
    dispute = open_dispute(sue, clip)

    reply = sue.get(dispute)
    expect watch(sue, reply) == "<ann-main 0-8000>"
    expect footage_of(sue, dispute) == [
      "main 0-8000 <ann-main 0-8000>",
      "spare 0-4000 <ann-spare 0-4000>",
      "spare 4000-8000 <ann-spare 4000-8000>",
    ]

    for at in 1..3 {
      expect 1m <= received_at(reply, 0) - received_at(reply, at) < 61s
    }

    for at in 0..3 {
      url = reply.text_at("footage.{at}.url")
      expect anonymous().get(url).status() == 401
      expect signed_up("shopper{at}").client.get(url).status() == 403
    }
  })
}

test "a dispute's footage stays as it was until it's closed, whatever happens later" {
  without_holds(() => {
    (studio, sue) = ann_and_sue()
    clip = studio.mark("tea", 1_000, 9_000)
    record(studio.spare, [0, 4_000])
    dispute = open_dispute(sue, clip)
    listed = sue.get(dispute).json_at("footage")

    move_clock(1m)
    expect send(studio.spare, 0, 4_000).status() == 200
    record(studio.main, [0, 4_000, 8_000])
    expect studio.host.delete(clip).status() == 204
    let_footage_expire()
    kill()
    start(["RETENTION=1h"])
    wait(10s)
    expect sue.get(dispute).json_at("footage") == listed
    expect footage_of(sue, dispute) == ["spare 0-4000 <ann-spare 0-4000>"]

    expect close_dispute(sue, dispute).status() == 200
    closed = sue.get(dispute)
    expect closed.json_at("footage") == "null" and closed.json_at("playlist") == "null"
  })
}

test "a dispute about a clip that has no segments lists none" {
  with_server(() => {
    (studio, sue) = ann_and_sue()
    expect sue.get(open_dispute(sue, studio.mark("tea", 0, 10))).json_at("footage") == "[]"
  })
}

test "a segment from before arrivals were recorded is listed with a null time" {
  var state = State { upload_count: 1 }
  state.streams.insert("s", stream_of("ann"))
  state.segments.insert("a", Segment { ..segment_of(0, 10), encoder: :spare, received_at: none })
  state.disputes.insert("d", dispute_of(clip_of(0, 10)))

  item =
    `"encoder":"spare","start_ms":0,"end_ms":10,"received_at":null,"url":"/streams/s/segments/a"`
  expect evidence(state, "d").bytes() is some(body)
    and body.ends_with("\"footage\":[\{{item}}],\"earlier_footage\":[]}")
}

test "a host can't open, read or close a dispute" {
  with_server(() => {
    studio = new_studio("ann")
    clip = studio.mark("tea", 0, 10)
    dispute = open_dispute(hire("sue", "support").client, clip)
    expect try_to_dispute(studio.host, clip).status() == 403
    expect studio.host.get(dispute).status() == 403
    expect close_dispute(studio.host, dispute).status() == 403
  })
}

test "a former host can open and read a dispute about their own clip, but not close it" {
  with_server(() => {
    (ann, sue) = (hire("ann", "host"), hire("sue", "support").client)
    (studio, bo) = (go_live(ann.client), new_studio("bo"))
    record(studio.main, [0, 10])
    clip = studio.mark("tea", 0, 10)
    (own, others) = (open_dispute(sue, clip), open_dispute(sue, bo.mark("wok", 0, 10)))
    expect give_role(logged_in("admin"), ann, "support").status() == 204

    before = sue.get(own).body
    refused = close_dispute(ann.client, own)
    expect refused.status() == 403 and refused.text_at("error") == "own_clip"
    expect sue.get(own).body == before
    expect footage_of(ann.client, own) == ["main 0-10 <ann-main 0-10>"]

    expect close_dispute(ann.client, others).status() == 200
    expect close_dispute(sue, own).status() == 200
    (by_ann, by_sue) = (close_dispute(ann.client, own), close_dispute(sue, own))
    expect by_ann.status() == 403 and by_ann.text_at("error") == "own_clip"
    expect by_sue.status() == 409 and by_sue.text_at("error") == "closed"

    // The clip is still her own once it has been withdrawn.
    second = open_dispute(ann.client, clip)
    expect ann.client.delete(clip).status() == 204
    expect close_dispute(ann.client, second).text_at("error") == "own_clip"
  })
}

test "someone who loses the support role while their request is arriving can't close a dispute" {
  // The library stops the request of a member whose rank is lowered, but an admin's is higher.
  (role, status) = each(("member", 503), ("admin", 403))
  with_server(() => {
    (studio, sue) = (new_studio("ann"), hire("sue", "support"))
    dispute = open_dispute(sue.client, studio.mark("tea", 0, 10))
    (reply, _) = tasks.all(
      () => close_dispute(sue.client.with_slow_body(4s), dispute),
      () => {
        wait(1s)
        give_role(logged_in("admin"), sue, role)
      },
    )

    expect reply.status() == status
    expect hire("sam", "support").client.get(dispute).json_at("dispute.closed") == "null"
  })
}

fn race_dispute_with_withdrawal(replay: Str = "") {
  without_holds(() => {
    (studio, sue) = ann_and_sue()
    record(studio.main, [0, 10])
    clip = studio.mark("tea", 0, 10)
    let_footage_expire()

    opened = simulate(replay: replay, () => {
      (reply, _) = tasks.all(() => try_to_dispute(sue, clip), () => studio.host.delete(clip))
      wait(2s)
      reply
    })

    _ = studio.host.delete(clip)  // The first try may have been lost.
    wait(2m)
    disputes = sue.get("/disputes")
    if opened.end is :status(201) or disputes.int_at("items.size") > 0 {
      expect watch(sue, sue.get("/disputes/{disputes.text_at("items.0.id")}")) == "<ann-main 0-10>"
    } else {
      expect stored_rows("segments").is_empty()
    }
  })
}

test "whatever fails, a dispute that wins a race with a withdrawal has its footage" {
  set_time_limit(5m)
  race_dispute_with_withdrawal()
}

test "a release is finished by a turn that seemed to fail" {
  faults = [3, 4, 5].map(call => "task_panic(Disk.sync_yielding, {call})")
  race_dispute_with_withdrawal(faults.join(", "))
}

test "a dispute keeps and lists what its clip's held corrections cut, until it's closed" {
  with_day_holds(() => {
    (studio, sue) = ann_and_sue()
    record(studio.main, [0, 4_000, 8_000, 12_000])
    record(studio.spare, [0, 3_000])
    clip = studio.mark("tea", 0, 8_000)
    for (from, to) in [(4_000, 8_000), (8_000, 12_000)] {
      expect correct_clip(studio.host, clip, from, to).status() == 200
    }

    record(studio.spare, [3_000, 6_000])
    dispute = open_dispute(sue, clip)
    (opened, corrections) = (sue.get(dispute), scene.listed(sue.get("/withdrawn?product=tea")))

    kill()
    start([])
    pass(25h)
    expect stored_rows("segments").size == 4 and sue.get(dispute).body == opened.body
    expect corrections.map(it => sue.get(held(it)).status()) == [404, 404]
    for path in ["/withdrawn?product=tea", "/streams/{studio.stream}/withdrawn"] {
      expect sue.get(path).body == `{"items":[],"next":null}`
    }

    expect watch(sue, opened) == "<ann-main 8000-12000>"
    expect footage_of(sue, dispute) == ["main 8000-12000 <ann-main 8000-12000>"]
    expect footage_of(sue, dispute, "earlier_footage") == [
      "main 0-4000 <ann-main 0-4000>",
      "spare 0-3000 <ann-spare 0-3000>",
      "main 4000-8000 <ann-main 4000-8000>",
    ]

    for at in 0..3 {
      url = opened.text_at("earlier_footage.{at}.url")
      expect anonymous().get(url.replace("/streams/{studio.stream}", clip)).status() == 404
    }

    expect close_dispute(sue, dispute).status() == 200
    wait(10s)
    expect sue.get(dispute).json_at("earlier_footage") == "null"
    expect stored_rows("segments").size == 1 and stored_rows("holds").is_empty()
    expect watch(anonymous(), anonymous().get(clip)) == "<ann-main 8000-12000>"
  })
}

test "a dispute has just the corrections held at its opening, and one about them names their clip" {
  with_day_holds(() => {
    (studio, sue) = ann_and_sue()
    record(studio.main, [0, 4_000, 8_000])
    clip = studio.mark("tea", 0, 8_000)
    a = open_dispute(sue, clip)
    expect correct_clip(studio.host, clip, 4_000, 8_000).status() == 200
    correction = scene.listed(sue.get("/withdrawn?product=tea"))[0]
    pass(1h)
    expect studio.host.delete(clip).status() == 204
    (b, c) = (open_dispute(sue, clip), open_dispute(sue, correction))
    pass(23h + 30m)
    d = open_dispute(sue, clip)

    expect footage_of(sue, b, "earlier_footage") == ["main 0-4000 <ann-main 0-4000>"]
    for dispute in [a, c, d] { expect sue.get(dispute).json_at("earlier_footage") == "[]" }
    for status in ["open", "closed"] {
      page = sue.get("/disputes?status={status}")
      for at, dispute in [d, c, b, a] {
        named = if dispute == c { json.quote(clip.trim_prefix("/clips/")) } else { "null" }
        expect page.json_at("items.{at}.corrected_clip") == named
        expect sue.get(dispute).json_at("dispute.corrected_clip") == named
        if status == "open" {
          expect close_dispute(sue, dispute).json_at("corrected_clip") == named
        }
      }
    }
  })
}

test "whatever fails, a dispute that races with corrections and another's closing has the promise" {
  set_time_limit(5m)
  with_day_holds(() => {
    (studio, sue) = ann_and_sue()
    record(studio.main, [0, 10, 20, 30])
    clip = studio.mark("tea", 0, 30)
    expect correct_clip(studio.host, clip, 10, 30).status() == 200
    first = open_dispute(sue, clip)
    (_, _, opened) = simulate(
      () => tasks.all(
        () => correct_clip(studio.host, clip, 20, 30),
        () => close_dispute(sue, first),
        () => try_to_dispute(sue, clip),
      )
    )

    wait(2m)
    _ = close_dispute(sue, first)  // The first try may have been lost.
    pass(25h)
    disputes = sue.get("/disputes")
    if opened.end is :status(201) or disputes.int_at("items.size") > 0 {
      second = "/disputes/{disputes.text_at("items.0.id")}"
      expect footage_of(sue, second, "earlier_footage") + footage_of(sue, second)
        == [0, 10, 20].map(at => "main {at}-{at + 10} <ann-main {at}-{at + 10}>")
    } else {
      expect stored_rows("segments").size == anonymous().get(clip).int_at("playlist.segments.size")
    }
  })
}

test "a correction that two disputes share is kept until both are closed" {
  with_day_holds(() => {
    (studio, sue) = ann_and_sue()
    clip = studio.mark("tea", 0, 12_000)
    record(studio.main, [0, 4_000, 8_000, 12_000])
    expect correct_clip(studio.host, clip, 4_000, 12_000).status() == 200
    a = open_dispute(sue, clip)
    expect correct_clip(studio.host, clip, 8_000, 12_000).status() == 200
    b = open_dispute(sue, clip)

    pass(25h)
    expect footage_of(sue, a, "earlier_footage") == ["main 0-4000 <ann-main 0-4000>"]
    expect footage_of(sue, b, "earlier_footage")
      == ["main 0-4000 <ann-main 0-4000>", "main 4000-8000 <ann-main 4000-8000>"]

    before = sue.get(a).body
    expect close_dispute(sue, b).status() == 200
    wait(10s)
    expect sue.get(a).body == before and stored_rows("segments").size == 3

    expect close_dispute(sue, a).status() == 200
    wait(10s)
    expect stored_rows("segments").size == 1
    expect watch(anonymous(), anonymous().get(clip)) == "<ann-main 8000-12000>"
  })
}

test "a reason or an outcome has up to 2,000 characters" {
  with_day_holds(() => {
    (studio, sue) = ann_and_sue()
    clip = studio.mark("tea", 0, 10)
    opened = try_to_dispute(sue, clip, "茶".repeat(2_000))
    expect opened.status() == 201
    expect is_refused(try_to_dispute(sue, clip, "茶".repeat(2_001)), 400, "bad_request")

    dispute = "/disputes/{opened.text_at("id")}"
    expect is_refused(close_dispute(sue, dispute, "茶".repeat(2_001)), 400, "bad_request")
    expect close_dispute(sue, dispute, "茶".repeat(2_000)).status() == 200
  })
}
