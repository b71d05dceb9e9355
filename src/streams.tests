import server/scenarios { kill, start }
import ./scene { hire, with_server }

with scenarios

test "a stream is saved once for each idempotency key, and survives a crash" {
  with_server(() => {
    ann = hire("ann", "host").client
    for _ in 0..2 {
      reply = ann.with_header("idempotency-key", "k").post("/streams", `{"title":"双十一专场"}`)
      expect reply.status() == 201
    }

    kill()
    start([])
    expect ann.get("/streams").int_at("items.size") == 1
    expect ann.get("/streams").text_at("items.0.title") == "双十一专场"
  })
}

test "a host's streams are listed newest first, a page at a time" {
  with_server(() => {
    ann = hire("ann", "host").client
    ids = List.filled_by(3, _ => ann.post("/streams", `{"title":"Sale"}`).text_at("id"))
    first = ann.get("/streams?limit=2")
    expect first.text_at("items.0.id") == ids[2] and first.text_at("items.1.id") == ids[1]
    second = ann.get("/streams?limit=2&from={first.text_at("next")}")
    expect second.text_at("items.0.id") == ids[0] and second.json_at("next") == "null"
  })
}

test "a stream is seen by its host and by support, and not by another host" {
  with_server(() => {
    ann = hire("ann", "host").client
    path = "/streams/{ann.post("/streams", `{"title":"Sale"}`).text_at("id")}"
    expect ann.get(path).status() == 200
    expect hire("sue", "support").client.get(path).status() == 200
    expect hire("bo", "host").client.get(path).status() == 404
  })
}
