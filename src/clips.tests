import server/scenarios { anonymous }
import ./scene { go_live, hire, record, send, watch, with_server }

with scenarios

test "a shopper finds a product's clips, newest first, and plays one" {
  with_server(() => {
    (studio, shopper) = (go_live(hire("ann", "host").client), anonymous())
    record(studio.main, [0, 10, 20, 30, 40])
    (older, _, newer) =
      (studio.mark("龙井/茶", 15, 25), studio.mark("wok", 0, 5), studio.mark("龙井/茶", 30, 40))

    found = shopper.get("/clips?product={"龙井/茶".percent_encode()}")
    expect found.int_at("items.size") == 2
    expect "/clips/{found.text_at("items.0.id")}" == newer
    expect found.int_at("items.1.start_ms") == 15 and found.int_at("items.1.end_ms") == 25
    expect watch(shopper, shopper.get(older)) == "<ann-main 10-20><ann-main 20-30>"
    expect studio.host.get("/streams/{studio.stream}/clips").int_at("items.size") == 3
  })
}

test "footage that arrives after the mark fills its gaps, and earlier links still work" {
  with_server(() => {
    (studio, shopper) = (go_live(hire("ann", "host").client), anonymous())
    clip = studio.mark("tea", 0, 20)
    expect shopper.get(clip).json_at("playlist.gaps") == `[{"start_ms":0,"end_ms":20}]`

    record(studio.main, [0, 10])
    earlier = shopper.get(clip)
    expect earlier.json_at("playlist.gaps") == `[{"start_ms":10,"end_ms":20}]`

    record(studio.spare, [0, 12, 20])
    expect shopper.get(clip).json_at("playlist.gaps") == "[]"
    expect watch(shopper, shopper.get(clip)) == "<ann-spare 0-12><ann-spare 12-20>"
    expect watch(shopper, earlier) == "<ann-main 0-10>"
  })
}

test "a clip doesn't open the footage beside it, or another stream's" {
  with_server(() => {
    studio = go_live(hire("ann", "host").client)
    clip = studio.mark("tea", 10, 20)
    for reply in [
      send(studio.main, 0, 10),
      send(studio.main, 20, 30),
      send(go_live(studio.host).main, 10, 20),
    ] {
      expect anonymous().get("{clip}/segments/{reply.text_at("id")}").status() == 404
    }
  })
}

test "its host or support can withdraw a clip, and then nobody can play it" {
  with_server(() => {
    (studio, shopper) = (go_live(hire("ann", "host").client), anonymous())
    record(studio.main, [0, 10])
    clip = studio.mark("tea", 0, 10)
    url = shopper.get(clip).text_at("playlist.segments.0.url")
    expect hire("bo", "host").client.delete(clip).status() == 404

    client = if each(true, false) { studio.host } else { hire("sue", "support").client }
    expect client.delete(clip).status() == 204
    expect shopper.get(clip).status() == 404 and shopper.get(url).status() == 404
    expect shopper.get("/clips?product=tea").int_at("items.size") == 0
  })
}

test "a mark needs a product, and an end that's after its start" {
  with_server(() => {
    studio = go_live(hire("ann", "host").client)
    for body in [
      `{"product":"","start_ms":0,"end_ms":1}`,
      `{"product":"tea","start_ms":1,"end_ms":1}`,
    ] {
      expect studio.host.post("/streams/{studio.stream}/clips", body).status() == 400
    }
  })
}
