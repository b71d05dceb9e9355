import json
import server/scenarios { anonymous, kill, start, stored_rows }
import ./scene {
  ann_and_sue, correct_clip, footage_of, go_live, hire, is_refused, logged_in, new_studio,
  open_dispute, pass, record, restore_clip, send, times_at, watch, with_day_holds, with_server,
  with_settings,
}

with scenarios

test "a shopper finds a product's clips, newest first, and plays one" {
  with_server(() => {
    (studio, shopper) = (new_studio("ann"), anonymous())
    record(studio.main, [0, 10, 20, 30, 40])
    (older, _, newer) =
      (studio.mark("龙井/茶", 15, 25), studio.mark("wok", 0, 5), studio.mark("龙井/茶", 30, 40))

    found = shopper.get("/clips?product={"龙井/茶".percent_encode()}")
    expect found.int_at("items.size") == 2
    expect "/clips/{found.text_at("items.0.id")}" == newer
    expect found.int_at("items.1.start_ms") == 15 and found.int_at("items.1.end_ms") == 25
    expect watch(shopper, shopper.get(older)) == "<ann-main 10-20><ann-main 20-30>"
    expect studio.host.get("/streams/{studio.stream}/clips").int_at("items.size") == 3
  })
}

test "footage that arrives after the mark fills its gaps, and earlier links still work" {
  with_server(() => {
    (studio, shopper) = (new_studio("ann"), anonymous())
    clip = studio.mark("tea", 0, 20)
    expect shopper.get(clip).json_at("playlist.gaps") == `[{"start_ms":0,"end_ms":20}]`

    record(studio.main, [0, 10])
    earlier = shopper.get(clip)
    expect earlier.json_at("playlist.gaps") == `[{"start_ms":10,"end_ms":20}]`

    record(studio.spare, [0, 12, 20])
    expect shopper.get(clip).json_at("playlist.gaps") == "[]"
    expect watch(shopper, shopper.get(clip)) == "<ann-spare 0-12><ann-spare 12-20>"
    expect watch(shopper, earlier) == "<ann-main 0-10>"
  })
}

test "a clip doesn't open the footage beside it, or another stream's" {
  with_server(() => {
    studio = new_studio("ann")
    clip = studio.mark("tea", 10, 20)
    for reply in [
      send(studio.main, 0, 10),
      send(studio.main, 20, 30),
      send(go_live(studio.host).main, 10, 20),
    ] {
      expect anonymous().get("{clip}/segments/{reply.text_at("id")}").status() == 404
    }
  })
}

test "its host or support can withdraw a clip, and then nobody can play it" {
  with_server(() => {
    (studio, shopper) = (new_studio("ann"), anonymous())
    record(studio.main, [0, 10])
    clip = studio.mark("tea", 0, 10)
    url = shopper.get(clip).text_at("playlist.segments.0.url")
    expect hire("bo", "host").client.delete(clip).status() == 404

    client = if each(true, false) { studio.host } else { hire("sue", "support").client }
    expect client.delete(clip).status() == 204
    expect shopper.get(clip).status() == 404 and shopper.get(url).status() == 404
    expect shopper.get("/clips?product=tea").int_at("items.size") == 0
  })
}

test "a mark needs a product, and an end that's after its start" {
  with_server(() => {
    studio = new_studio("ann")
    for body in [
      `{"product":"","start_ms":0,"end_ms":1}`,
      `{"product":"tea","start_ms":1,"end_ms":1}`,
    ] {
      expect studio.host.post("/streams/{studio.stream}/clips", body).status() == 400
    }
  })
}

test "a title or a product has up to 200 characters, and a page from 1 to 200 items" {
  with_day_holds(() => {
    studio = new_studio("ann")
    for length in [200, 201] {
      text = "茶".repeat(length)
      titled = studio.host.post("/streams", json.object().put("title", text).finish())
      for reply in [titled, studio.try_to_mark(text, 0, 10)] {
        expect if length == 200 {
          reply.status() == 201
        } else {
          is_refused(reply, 400, "bad_request")
        }
      }
    }

    for (limit, status) in [(0, 400), (1, 200), (200, 200), (201, 400)] {
      expect anonymous().get("/clips?product=tea&limit={limit}").status() == status
    }
  })
}

fn with_short_retention(scene: fn()) { with_settings(["RETENTION=1h"], scene) }

test "a corrected clip keeps its id and its links, and plays and keeps its new footage" {
  with_short_retention(() => {
    (studio, shopper) = (new_studio("ann"), anonymous())
    record(studio.main, [0, 4_000, 8_000])
    record(studio.spare, [8_000, 12_000])
    clip = studio.mark("tea", 5_000, 7_000)
    earlier = shopper.get(clip)
    reply = correct_clip(studio.host, clip, 3_000, 13_000)
    expect reply.status() == 200
    expect reply.body
      == earlier.json_at("clip").replace(":5000", ":3000").replace(":7000", ":13000")

    corrected = shopper.get(clip)
    expect corrected.json_at("clip") == reply.body
    expect corrected.int_at("playlist.covered_ms") == 9_000
    expect corrected.int_at("playlist.switches") == 1
    expect corrected.json_at("playlist.gaps") == `[{"start_ms":12000,"end_ms":13000}]`
    expect watch(shopper, earlier) == "<ann-main 4000-8000>"

    kill()
    start([])
    pass(2h)
    expect shopper.get(clip).body == corrected.body
    expect watch(shopper, corrected)
      == "<ann-main 0-4000><ann-main 4000-8000><ann-spare 8000-12000>"
  })
}

test "once a generous end is corrected, the clip neither opens nor keeps what comes after it" {
  with_short_retention(() => {
    (studio, shopper) = (new_studio("ann"), anonymous())
    clip = studio.mark("tea", 0, 3_600_000)
    record(studio.main, [0, 4_000, 8_000])
    expect correct_clip(studio.host, clip, 1_000, 7_000).status() == 200
    expect stored_rows("holds").is_empty()
    third = send(studio.main, 8_000, 12_000).text_at("id")
    reply = shopper.get(clip)
    expect reply.int_at("playlist.covered_ms") == 6_000 and reply.json_at("playlist.gaps") == "[]"
    expect shopper.get("{clip}/segments/{third}").status() == 404

    pass(2h)
    expect studio.host.get("/streams/{studio.stream}/segments/{third}").status() == 404
    expect watch(shopper, reply) == "<ann-main 0-4000><ann-main 4000-8000>"
  })
}

test "footage that expired before a correction shows as a gap" {
  with_short_retention(() => {
    studio = new_studio("ann")
    record(studio.main, [0, 4_000, 8_000])
    clip = studio.mark("tea", 4_000, 8_000)
    pass(2h)
    expect correct_clip(studio.host, clip, 0, 8_000).status() == 200
    reply = anonymous().get(clip)
    expect watch(anonymous(), reply) == "<ann-main 4000-8000>"
    expect reply.int_at("playlist.covered_ms") == 4_000
    expect reply.json_at("playlist.gaps") == `[{"start_ms":0,"end_ms":4000}]`
  })
}

test "a clip keeps its place when it's corrected, even twice and in a full stream" {
  set_time_limit(2m)
  with_short_retention(() => {
    studio = new_studio("ann")
    marked = List.filled_by(3, _ => studio.mark("tea", 0, 4_000))
    for _ in 0..1_997 { _ = studio.mark("wok", 0, 4_000) }
    first = correct_clip(studio.host, marked[0], 0, 8_000)
    again = correct_clip(studio.host, marked[0], 0, 8_000)
    expect first.status() == 200 and again.status() == 200 and again.body == first.body

    found = anonymous().get("/clips?product=tea")
    expect found.int_at("items.size") == 3 and times_at(found, "items.2.") == (0, 8_000)
    expect [2, 1, 0].map(at => "/clips/{found.text_at("items.{at}.id")}") == marked
    expect is_refused(studio.try_to_mark("tea", 0, 4_000), 409, "conflict")
  })
}

test "only its host corrects a clip, with times that a mark could have" {
  with_short_retention(() => {
    ann = hire("ann", "host").client
    clip = go_live(ann).mark("tea", 0, 4_000)
    rows = stored_rows("clips")
    expect correct_clip(anonymous(), clip, 0, 8_000).status() == 401
    expect correct_clip(hire("bo", "host").client, clip, 0, 8_000).status() == 404
    for other in [hire("sue", "support").client, logged_in("admin")] {
      expect is_refused(correct_clip(other, clip, 0, 8_000), 403, "wrong_role")
    }

    for (from, to) in [(4_000, 4_000), (4_000, 0), (0, 1 << 53), (-1, 4_000)] {
      expect is_refused(correct_clip(ann, clip, from, to), 400, "bad_request")
    }

    for (body, code) in [
      (`{"start_ms":0}`, "bad_request"),
      (`{"end_ms":8000}`, "bad_request"),
      (`{"product":"wok","start_ms":0,"end_ms":8000}`, "unknown_name"),
    ] {
      expect is_refused(ann.put("{clip}/times", body), 400, code)
    }

    expect correct_clip(ann, "/clips/unknown", 0, 8_000).status() == 404
    expect stored_rows("clips") == rows and times_at(anonymous().get(clip)) == (0, 4_000)
  })
}

test "a correction leaves open disputes alone, and later disputes and holds have its times" {
  with_short_retention(() => {
    (studio, sue) = ann_and_sue()
    record(studio.main, [0, 4_000, 8_000])
    clip = studio.mark("tea", 0, 4_000)
    first = open_dispute(sue, clip)
    evidence = sue.get(first).body
    expect correct_clip(studio.host, clip, 0, 8_000).status() == 200
    expect sue.get(first).body == evidence

    second = open_dispute(sue, clip)
    expect times_at(sue.get(second), "dispute.clip.") == (0, 8_000)
    expect footage_of(sue, second)
      == ["main 0-4000 <ann-main 0-4000>", "main 4000-8000 <ann-main 4000-8000>"]

    expect studio.host.delete(clip).status() == 204
    expect correct_clip(studio.host, clip, 0, 9_000).status() == 404
    expect restore_clip(studio.host, clip).status() == 200
    expect times_at(anonymous().get(clip)) == (0, 8_000)
  })
}
