import tasks
import server/scenarios { wait }
import ./scene { encoder_for, give_role, go_live, hire, logged_in, new_studio, send, with_server }

with scenarios

test "a key stops working when it's replaced or revoked, and the other encoder's doesn't" {
  with_server(() => {
    studio = new_studio("ann")
    replacement = encoder_for(studio.host, studio.stream, "main")
    expect send(studio.main, 0, 2).status() == 401
    expect send(replacement, 0, 2).status() == 201

    expect studio.host.delete("/streams/{studio.stream}/encoders/main/key").status() == 204
    expect send(replacement, 2, 4).status() == 401
    expect send(studio.spare, 2, 4).status() == 201
  })
}

test "an upload that's under way when its key is replaced isn't saved" {
  with_server(() => {
    studio = new_studio("ann")
    (reply, _) = tasks.all(
      () => send(studio.main.with_slow_body(4s), 0, 2),
      () => {
        wait(1s)
        encoder_for(studio.host, studio.stream, "main")
      },
    )

    expect reply.status() == 401
  })
}

test "a key is refused once its host loses that role" {
  with_server(() => {
    ann = hire("ann", "host")
    studio = go_live(ann.client)
    expect give_role(logged_in("admin"), ann, "member").status() == 204
    expect send(studio.main, 0, 2).status() == 403
  })
}

test "a key only uploads, and a session can't" {
  with_server(() => {
    studio = new_studio("ann")
    expect studio.main.get("/streams/{studio.stream}").status() == 401
    expect send(studio.host, 0, 2).status() == 401
  })
}
