// Each scene is played with a secret and without it, and outsiders must be sent the same bytes in
// both, by every route.
import server/scenarios { anonymous }
import server/two_worlds
import ./scene {
  ann_and_sue, close_dispute, correct_clip, held, hire, let_footage_expire, new_studio,
  open_dispute, preview, record, restore_clip, send, watch, with_server, without_holds,
}

with scenarios

test "neither a shopper nor its host can tell that a live clip is or was disputed" {
  set_time_limit(5m)
  two_worlds.run(with_server, worlds => {
    (studio, sue) = ann_and_sue()
    record(studio.main, [0, 10])
    clip = studio.mark("tea", 0, 10)
    opened = worlds.secretly(owner: sue, outsiders: [studio.host, anonymous()], () => {
      expect close_dispute(sue, open_dispute(sue, clip)).status() == 200
      sue.get(open_dispute(sue, clip))
    })

    record(studio.spare, [0, 5])
    let_footage_expire()
    for from in [5, 0] {
      expect correct_clip(studio.host, clip, from, 10).status() == 200
    }

    _ = watch(anonymous(), anonymous().get(clip))
    for outsider in [studio.host, anonymous()] {
      _ = close_dispute(outsider, "/disputes/{opened.text_at("dispute.id")}")
    }

    worlds.also_get([
      "/clips?product=tea",
      "/disputes?status=closed",
      "/streams/{studio.stream}/playlist?start_ms=0&end_ms=20",
    ])
  })
}

test "neither a shopper nor its host can tell that a held clip is or was disputed" {
  set_time_limit(5m)
  two_worlds.run(with_server, worlds => {
    (studio, sue) = ann_and_sue()
    record(studio.main, [0, 10])
    clip = studio.mark("tea", 0, 10)
    expect studio.host.delete(clip).status() == 204
    opened = worlds.secretly(owner: sue, outsiders: [studio.host, anonymous()], () => {
      expect close_dispute(sue, open_dispute(sue, clip)).status() == 200
      sue.get(open_dispute(sue, clip))
    })

    let_footage_expire()
    _ = watch(studio.host, studio.host.get(held(clip)))
    expect restore_clip(studio.host, clip).status() == 200
    expect studio.host.delete(clip).status() == 204
    for outsider in [studio.host, anonymous()] {
      _ = close_dispute(outsider, "/disputes/{opened.text_at("dispute.id")}")
    }

    worlds.also_get([
      held(clip),
      "/withdrawn?product=tea",
      "/streams/{studio.stream}/withdrawn",
      "/clips?product=tea",
      "/streams/{studio.stream}/playlist?start_ms=0&end_ms=20",
    ])
  })
}

test "a shopper can't tell that a dispute is keeping a withdrawn clip's footage" {
  set_time_limit(5m)
  two_worlds.run(without_holds, worlds => {
    (studio, sue) = ann_and_sue()
    record(studio.main, [0, 10, 20])
    (withdrawn, live) = (studio.mark("tea", 0, 10), studio.mark("tea", 10, 20))
    url = anonymous().get(withdrawn).text_at("playlist.segments.0.url")
    _ = worlds.secretly(owner: sue, outsiders: [anonymous()], () => {
      sue.get(open_dispute(sue, withdrawn))
    })

    expect studio.host.delete(withdrawn).status() == 204
    let_footage_expire()
    worlds.also_get([url, live, "/clips?product=tea"])
  })
}

// This is the exception that NOTES.md allows.
test "a host still sees the footage that only a dispute is keeping" {
  without_holds(() => {
    studio = new_studio("ann")
    record(studio.main, [0, 10, 20])
    clip = studio.mark("tea", 0, 10)
    _ = open_dispute(hire("sue", "support").client, clip)
    expect studio.host.delete(clip).status() == 204
    let_footage_expire()
    expect watch(studio.host, preview(studio.host, studio.stream, 0, 20), "") == "<ann-main 0-10>"
  })
}

// The owner has accepted this too, as NOTES.md says.
test "a dispute about a held clip also keeps later uploads, where its host can see them" {
  with_server(() => {
    studio = new_studio("ann")
    clip = studio.mark("tea", 0, 10)
    expect studio.host.delete(clip).status() == 204
    _ = open_dispute(hire("sue", "support").client, clip)
    record(studio.main, [0, 10, 20])
    let_footage_expire()
    expect watch(studio.host, preview(studio.host, studio.stream, 0, 20), "") == "<ann-main 0-10>"
  })
}

test "neither a shopper nor another host can tell that there's unmarked footage" {
  set_time_limit(5m)
  two_worlds.run(with_server, worlds => {
    (studio, bo) = (new_studio("ann"), new_studio("bo"))
    record(studio.main, [10, 20])
    (clip, others) = (studio.mark("tea", 10, 20), bo.mark("tea", 0, 30))
    hidden = worlds.secretly(owner: studio.host, outsiders: [anonymous(), bo.host], () => {
      record(studio.main, [0, 10])
      record(studio.spare, [5, 10])
      send(studio.main, 20, 30)
    })

    _ = watch(anonymous(), anonymous().get(clip))
    id = hidden.text_at("id")
    for outsider in [anonymous(), bo.host] { _ = close_dispute(outsider, "/disputes/{id}") }
    worlds.also_get([
      "/clips?product=tea",
      "{clip}/segments/{id}",
      "{others}/segments/{id}",
      "/streams/{bo.stream}/segments/{id}",
      "/streams/{studio.stream}/playlist?start_ms=0&end_ms=30",
    ])
  })
}
