// Tests that find every route by themselves. Each module's own file has the tests of its routes.
import server/access_test { Customer }
import server/request_search
import server/scenarios
import ./scene {
  close_dispute, correct_clip, go_live, held, hire, logged_in, open_dispute, preview, record,
  restore_clip, watch, with_server,
}

with scenarios

fn set_up_customer(name: Str) -> Customer {
  (host, spare) = (hire(name, "host").client, logged_in(name))
  studio = go_live(host)
  record(studio.main, [0, 2, 4])
  record(studio.spare, [1, 4, 6])
  _ = watch(host, preview(host, studio.stream, 0, 6), "")
  clip = studio.mark("{name}-tea", 2, 5)
  _ = correct_clip(host, clip, 2, 4)
  _ = watch(host, host.get(clip))
  support = hire("{name}-support", "support").client
  _ = support.get(open_dispute(support, clip))
  _ = close_dispute(support, open_dispute(support, clip))
  _ = host.get("/clips?product={name}-tea")
  withdrawn = studio.mark("{name}-tea", 0, 2)
  _ = host.delete(withdrawn)
  _ = restore_clip(host, withdrawn)
  _ = host.delete(withdrawn)
  _ = watch(host, host.get(held(withdrawn)))
  _ = support.get("/withdrawn?product={name}-tea")
  Customer {
    people: [host, studio.main, studio.spare],
    staff: [support, logged_in("admin")],
    staff_only: ["/members/*", "/disputes/*", "/clips/:id/disputes", "/withdrawn"],
    leavers: [(spare, spare.new_request("POST", "/logout", ""))],
  }
}

// This fails if one host can see or change another's data.
test "each route keeps hosts apart" {
  set_time_limit(5m)
  public = ["GET /clips", "GET /clips/:id", "GET /clips/:id/segments/:segment"]
  access_test.run(with_server, set_up_customer, public.map(route => :shared(route)))
}

// This fails if a generated request breaks a rule in `State.rules`, causes a panic or gets a 500.
test "no sequence of requests breaks a rule" (seed: request_search.Seed) {
  request_search.run(with_server, seed, set_up_customer)
}
