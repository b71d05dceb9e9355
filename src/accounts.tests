import tasks
import server/scenarios { stored_rows, wait }
import ./scene {
  give_role, go_live, hire, log_in_as, logged_in, signed_up, with_day_holds, with_server,
}

with scenarios

test "a member can start streams only while they're a host" {
  with_server(() => {
    (admin, ann) = (logged_in("admin"), signed_up("ann"))
    expect ann.client.post("/streams", `{"title":"Sale"}`).status() == 403
    for (role, status) in [("host", 201), ("support", 403), ("host", 201), ("member", 403)] {
      expect give_role(admin, ann, role).status() == 204
      expect ann.client.post("/streams", `{"title":"Sale"}`).status() == status
    }
  })
}

test "only an admin gives roles" {
  with_server(() => {
    ann = hire("ann", each("member", "host", "support"))
    expect give_role(ann.client, signed_up("bo"), "host").status() == 403
  })
}

test "an admin can't change an admin's role, even their own" {
  with_day_holds(() => {
    (admin, sue) = (log_in_as("admin"), hire("sue", "support"))
    expect give_role(admin.client, sue, "admin").status() == 204
    for person in [sue, admin] {
      expect give_role(admin.client, person, "member").status() == 403
    }
  })
}

test "logging out ends only that session" {
  with_day_holds(() => {
    (first, second) = (hire("ann", "host").client, logged_in("ann"))
    expect second.post("/logout", "").status() == 204
    expect second.get("/streams").status() == 401 and first.get("/streams").status() == 200
  })
}

test "a host who's given another role while their request is arriving changes nothing" {
  role = each("support", "admin")
  (method, route, body) = each(
    ("POST", "/streams", `{"title":"Sale"}`),
    ("POST", "/streams/:stream/encoders/main/key", `{}`),
    ("DELETE", "/streams/:stream/encoders/main/key", `{}`),
    ("POST", "/streams/:stream/clips", `{"product":"tea","start_ms":0,"end_ms":10}`),
    ("PUT", ":clip/times", `{"start_ms":0,"end_ms":20}`),
    ("DELETE", ":clip", `{}`),
  )

  with_server(() => {
    ann = hire("ann", "host")
    studio = go_live(ann.client)
    path = route.replace(":stream", studio.stream).replace(":clip", studio.mark("tea", 0, 10))
    rows = hosted_rows()
    (reply, _) = tasks.all(
      () => ann.client.with_slow_body(4s).call(method, path, body),
      () => {
        wait(1s)
        give_role(logged_in("admin"), ann, role)
      },
    )

    expect reply.status() == 403 and hosted_rows() == rows
  })
}

fn hosted_rows() -> List<scenarios.StoredRow> {
  stored_rows("streams") + stored_rows("encoder_keys") + stored_rows("clips")
}
