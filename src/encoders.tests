import tasks
import server/scenarios { anonymous, wait }
import ./scene {
  encoder_for, give_role, go_live, hire, is_refused, logged_in, new_studio, send, with_day_holds,
  with_server,
}

with scenarios

test "a key stops working when it's replaced or revoked, and the other encoder's doesn't" {
  with_server(() => {
    studio = new_studio("ann")
    replacement = encoder_for(studio.host, studio.stream, "main")
    expect send(studio.main, 0, 2).status() == 401
    expect send(replacement, 0, 2).status() == 201

    expect studio.host.delete("/streams/{studio.stream}/encoders/main/key").status() == 204
    expect send(replacement, 2, 4).status() == 401
    expect send(studio.spare, 2, 4).status() == 201
  })
}

test "an upload that's under way when its key is replaced isn't saved" {
  with_server(() => {
    studio = new_studio("ann")
    (reply, _) = tasks.all(
      () => send(studio.main.with_slow_body(4s), 0, 2),
      () => {
        wait(1s)
        encoder_for(studio.host, studio.stream, "main")
      },
    )

    expect reply.status() == 401
  })
}

test "a key is refused once its host loses that role" {
  with_server(() => {
    ann = hire("ann", "host")
    studio = go_live(ann.client)
    expect give_role(logged_in("admin"), ann, "member").status() == 204
    expect send(studio.main, 0, 2).status() == 403
  })
}

test "a key only uploads, and a session can't" {
  with_server(() => {
    studio = new_studio("ann")
    expect studio.main.get("/streams/{studio.stream}").status() == 401
    expect send(studio.host, 0, 2).status() == 401
  })
}

test "a former host's clips still play whole segments, and their key works again with the role" {
  with_day_holds(() => {
    (ann, admin) = (hire("ann", "host"), logged_in("admin"))
    studio = go_live(ann.client)
    id = send(studio.main, 0, 4_000).text_at("id")
    clip = studio.mark("tea", 0, 4_000)
    expect give_role(admin, ann, "member").status() == 204
    expect is_refused(send(studio.main, 4_000, 8_000), 403, "not_a_host")
    expect is_refused(send(studio.main, 0, 4_000), 403, "not_a_host")

    video = anonymous().with_header("range", "bytes=0-1").get("{clip}/segments/{id}")
    expect video.status() == 200 and video.body == "<ann-main 0-4000>"

    expect give_role(admin, ann, "host").status() == 204
    expect send(studio.main, 4_000, 8_000).status() == 201
  })
}
