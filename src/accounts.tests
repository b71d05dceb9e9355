import server/scenarios
import ./scene { give_role, hire, logged_in, signed_up, with_server }

with scenarios

test "a member can start streams only while they're a host" {
  with_server(() => {
    (admin, ann) = (logged_in("admin"), signed_up("ann"))
    expect ann.client.post("/streams", `{"title":"Sale"}`).status() == 403
    for (role, status) in [("host", 201), ("support", 403), ("host", 201), ("member", 403)] {
      expect give_role(admin, ann, role).status() == 204
      expect ann.client.post("/streams", `{"title":"Sale"}`).status() == status
    }
  })
}

test "only an admin gives roles" {
  with_server(() => {
    ann = hire("ann", each("member", "host", "support"))
    expect give_role(ann.client, signed_up("bo"), "host").status() == 403
  })
}
