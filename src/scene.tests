// Helpers for the tests that run the real server on a simulated network, disk and clock.
import server/scenarios { Reply, TestClient, anonymous, as_user }
import ./main

pub fn with_server(scene: fn()) {
  scenarios.run(main.main, settings: ["ADMIN_NAME=admin", "ADMIN_PASSWORD=admin password"], scene)
}

pub data Person { id: Text, client: TestClient }

fn enter(path: Str, name: Str) -> Person {
  reply = anonymous().post(path, "name={name}&password={name}+password", :form)
  Person { id: reply.text_at("id"), client: as_user(name).with_login(reply) }
}

pub fn signed_up(name: Str) -> Person { enter("/join", name) }
pub fn logged_in(name: Str) -> TestClient { enter("/login", name).client }

pub fn give_role(admin: TestClient, person: Person, role: Str) -> Reply {
  admin.put("/members/{person.id}/role", "\{\"role\":\"{role}\"}")
}

pub fn hire(name: Str, role: Str) -> Person {
  person = signed_up(name)
  expect give_role(logged_in("admin"), person, role).status() == 204
  person
}
