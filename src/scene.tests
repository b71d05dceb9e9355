// Helpers for the tests that run the real server on a simulated network, disk and clock.
import json
import time
import server/scenarios { Reply, TestClient, anonymous, as_user, move_clock, wait }
import ./main

pub fn with_settings(settings: List<Text>, scene: fn()) {
  admin: List<Text> = ["ADMIN_NAME=admin", "ADMIN_PASSWORD=admin password"]
  scenarios.run(main.main, settings: admin + settings, scene)
}

pub fn with_server(scene: fn()) { with_settings([], scene) }
pub fn without_holds(scene: fn()) { with_settings(["HOLD=0"], scene) }
pub fn with_day_holds(scene: fn()) { with_settings(["RETENTION=1h", "HOLD=24h"], scene) }

pub data Person { id: Text, client: TestClient }

fn enter(path: Str, name: Str) -> Person {
  reply = anonymous().post(path, "name={name}&password={name}+password", :form)
  Person { id: reply.text_at("id"), client: as_user(name).with_login(reply) }
}

pub fn signed_up(name: Str) -> Person { enter("/join", name) }
pub fn log_in_as(name: Str) -> Person { enter("/login", name) }
pub fn logged_in(name: Str) -> TestClient { log_in_as(name).client }

pub fn give_role(admin: TestClient, person: Person, role: Str) -> Reply {
  admin.put("/members/{person.id}/role", "\{\"role\":\"{role}\"}")
}

pub fn hire(name: Str, role: Str) -> Person {
  person = signed_up(name)
  expect give_role(logged_in("admin"), person, role).status() == 204
  person
}

// A stream, with a client for its host and for each of its encoders.
pub data Studio { stream: Text, host: TestClient, main: TestClient, spare: TestClient }

pub fn encoder_for(host: TestClient, stream: Str, encoder: Str) -> TestClient {
  key = host.post("/streams/{stream}/encoders/{encoder}/key", "").text_at("key")
  as_user("{host.name}-{encoder}").with_header("authorization", "Bearer {key}")
}

pub fn go_live(host: TestClient) -> Studio {
  stream = host.post("/streams", "\{\"title\":\"{host.name}'s sale\"}").text_at("id")
  Studio {
    stream,
    host,
    main: encoder_for(host, stream, "main"),
    spare: encoder_for(host, stream, "spare"),
  }
}

// A new host, with one stream.
pub fn new_studio(name: Str) -> Studio { go_live(hire(name, "host").client) }

// The usual cast: a stream of Ann's, and Sue from support.
pub fn ann_and_sue() -> (Studio, TestClient) { (new_studio("ann"), hire("sue", "support").client) }

pub fn send_bytes(encoder: TestClient, start: Int, end: Int, video: [u8]) -> Reply {
  encoder.call_with_bytes("POST", "/segments?start_ms={start}&end_ms={end}", video)
}

// Sends a segment whose bytes say where it's from, as in "<ann-main 0-2>".
pub fn send(encoder: TestClient, start: Int, end: Int) -> Reply {
  send_bytes(encoder, start, end, "<{encoder.name} {start}-{end}>")
}

// Sends a segment from each of these boundaries to the next.
pub fn record(encoder: TestClient, boundaries: [Int]) {
  for at in 1..boundaries.size {
    expect send(encoder, boundaries[at - 1], boundaries[at]).status() == 201
  }
}

// Sends segments of 1 ms with a pause between them, and expects none to take as long as `limit`.
pub fn expect_quick_uploads(
  encoder: TestClient,
  from: Int,
  count: Int,
  limit: Duration,
  pause: Duration,
) {
  for at in from..from + count {
    if at > from { wait(pause) }
    started = Clock.monotonic()
    record(encoder, [at, at + 1])
    expect Clock.monotonic() - started < limit
  }
}

pub fn preview(client: TestClient, stream: Str, start: Int, end: Int) -> Reply {
  client.get("/streams/{stream}/playlist?start_ms={start}&end_ms={end}")
}

// Fetches each segment of the playlist that's at `path` in the reply, and joins their bytes.
pub fn watch(client: TestClient, reply: Reply, path: Str = "playlist.") -> Text {
  var video = ""
  for at in 0..reply.int_at("{path}segments.size") {
    segment = client.get(reply.text_at("{path}segments.{at}.url"))
    expect segment.status() == 200
    video.add(segment.body)
  }

  video
}

pub fn Studio.try_to_mark(self, product: Str, start: Int, end: Int) -> Reply {
  body = json.object().put("product", product).put("start_ms", start).put("end_ms", end).finish()
  @host.post("/streams/{@stream}/clips", body)
}

// Returns the new clip's path.
pub fn Studio.mark(self, product: Str, start: Int, end: Int) -> Text {
  "/clips/{@try_to_mark(product, start, end).text_at("id")}"
}

pub fn correct_clip(client: TestClient, clip: Str, start: Int, end: Int) -> Reply {
  client.put("{clip}/times", json.object().put("start_ms", start).put("end_ms", end).finish())
}

// The times of the clip that's at `path` in the reply.
pub fn times_at(reply: Reply, path: Str = "clip.") -> (Int, Int) {
  (reply.int_at("{path}start_ms"), reply.int_at("{path}end_ms"))
}

// The path of a clip while it's held.
pub fn held(clip: Str) -> Text { clip.replace("/clips/", "/withdrawn/") }

pub fn restore_clip(client: TestClient, clip: Str) -> Reply { client.post("{clip}/restore", "") }

// Moves the clock on, and lets the jobs catch up.
pub fn pass(period: Duration) {
  move_clock(period)
  wait(10s)
}

pub fn let_footage_expire() { pass(72h) }

pub fn set_free_space(bytes: Int) {
  scenarios.main_host().edit_disk(disk => disk.free_bytes = bytes)
}

pub fn try_to_dispute(client: TestClient, clip: Str, reason: Str = "a") -> Reply {
  client.post("{clip}/disputes", json.object().put("reason", reason).finish())
}

// Returns the new dispute's path.
pub fn open_dispute(support: TestClient, clip: Str) -> Text {
  "/disputes/{try_to_dispute(support, clip, "说是纯棉").text_at("id")}"
}

pub fn close_dispute(support: TestClient, dispute: Str, outcome: Str = "refunded") -> Reply {
  support.post("{dispute}/close", json.object().put("outcome", outcome).finish())
}

// When the segment at this place in a dispute's footage arrived.
pub fn received_at(dispute: Reply, at: Int, list: Str = "footage") -> Moment {
  time.parse(dispute.text_at("{list}.{at}.received_at")) else panic("it isn't a time")
}

// The footage that a dispute or a held clip lists, with the bytes at each address.
pub fn footage_of(client: TestClient, path: Str, list: Str = "footage") -> List<Text> {
  reply = client.get(path)
  List.filled_by(reply.int_at("{list}.size"), at => {
    item = "{list}.{at}"
    times = "{reply.int_at("{item}.start_ms")}-{reply.int_at("{item}.end_ms")}"
    "{reply.text_at("{item}.encoder")} {times} {client.get(reply.text_at("{item}.url")).body}"
  })
}

// The paths of the clips on a page of held ones.
pub fn listed(page: Reply) -> List<Text> {
  List.filled_by(page.int_at("items.size"), at => "/clips/{page.text_at("items.{at}.clip.id")}")
}

// This clip can't be read, disputed or restored, and no other is listed either.
pub fn expect_gone(studio: Studio, support: TestClient, clip: Str) {
  expect studio.host.get(held(clip)).status() == 404 and support.get(held(clip)).status() == 404
  expect try_to_dispute(support, clip).status() == 404
  expect restore_clip(studio.host, clip).status() == 404
  for path in ["/withdrawn?product=tea", "/streams/{studio.stream}/withdrawn"] {
    expect support.get(path).body == `{"items":[],"next":null}`
  }
}

pub fn is_refused(reply: Reply, status: Int, code: Str) -> Bool {
  reply.status() == status and reply.text_at("error") == code
}

pub type Damage = changed | cut_short | removed

// Damages the one file that has this video.
pub fn damage_video(video: Str, damage: Damage) {
  [path] = scenarios.main_host().edit_disk(disk => {
    disk.files.keys().filter(name => disk.files.get(name)?.contains(video) == true)
  }) else panic("one file should have the video")

  stored = scenarios.read_file_bytes(path) else panic("it was just there")
  match damage {
    :changed => scenarios.write_file(path, stored.replace(video, "?".repeat(video.size)))
    :cut_short => scenarios.write_file(path, stored[..stored.size / 2])
    :removed => scenarios.remove_file(path)
  }
}
