import tasks
import server/scenarios { stored_rows, wait }
import ./scene { give_role, go_live, hire, logged_in, signed_up, with_server }

with scenarios

test "a member can start streams only while they're a host" {
  with_server(() => {
    (admin, ann) = (logged_in("admin"), signed_up("ann"))
    expect ann.client.post("/streams", `{"title":"Sale"}`).status() == 403
    for (role, status) in [("host", 201), ("support", 403), ("host", 201), ("member", 403)] {
      expect give_role(admin, ann, role).status() == 204
      expect ann.client.post("/streams", `{"title":"Sale"}`).status() == status
    }
  })
}

test "only an admin gives roles" {
  with_server(() => {
    ann = hire("ann", each("member", "host", "support"))
    expect give_role(ann.client, signed_up("bo"), "host").status() == 403
  })
}

test "a host who's given another role while their request is arriving can't mark a clip" {
  role = each("support", "admin")
  with_server(() => {
    ann = hire("ann", "host")
    path = "/streams/{go_live(ann.client).stream}/clips"
    body = `{"product":"tea","start_ms":0,"end_ms":10}`
    (reply, _) = tasks.all(
      () => ann.client.with_slow_body(4s).post(path, body),
      () => {
        wait(1s)
        give_role(logged_in("admin"), ann, role)
      },
    )

    expect reply.status() == 403 and stored_rows("clips").is_empty()
  })
}
