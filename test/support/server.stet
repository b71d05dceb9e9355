// Starts the built server and calls it, for the scripts. Its path is in PROGRAM, its port in PORT
// and its address in URL.
import exec
import json { Json }
import settings
import system { Setting }
import tasks
import web

const password = "a long password"

// Returns once the server says that it's ready.
pub fn start(retention: Setting, hold: Setting = "30d", memory: Setting = "2G") -> exec.Child {
  program = settings.program("PROGRAM") else panic("PROGRAM isn't set")
  options = exec.Start {
    output: :pipe,
    error: :inherit,
    settings: [
      exec.EnvVar { name: "ADMIN_NAME", value: "admin" },
      exec.EnvVar { name: "ADMIN_PASSWORD", value: password },
      exec.EnvVar { name: "RETENTION", value: retention },
      exec.EnvVar { name: "HOLD", value: hold },
      exec.EnvVar { name: "STET_MEMORY", value: memory },
    ],
    overrides: exec.any_environment(),
  }

  :started(server) = exec.start(program, options) else panic("the server didn't start")
  if Exec.stream(server, :output)?.next() is none { panic("the server didn't start") }
  server
}

fn url() -> Url { settings.url("URL") else panic("URL isn't set") }

pub fn guest() -> web.Client { web.Client { site: web.site(url()) } }

fn client(token: Str) -> web.Client {
  web.Client { site: web.site(url()), auth: web.bearer_from_secret(copy token, url()) }
}

data Login is Json { name: Text, password: Text }
data Session is Json { id: Text, token: Text }
data Key is Json { key: Text }
pub data Created is Json { id: Text }
pub data Segment is Json { url: Text }
pub data Gap is Json { start_ms: Int, end_ms: Int }

pub data Playlist is Json {
  covered_ms: Int,
  switches: Int,
  segments: List<Segment>,
  gaps: List<Gap>,
}

data Replay is Json { playlist: Playlist }

pub fn hire(name: Str, role: Str) -> web.Client {
  admin = guest().post_json<Session>("/login", json.encode(Login { name: "admin", password }))
  member = guest().post_json<Session>("/join", json.encode(Login { name, password }))
  body = json.object().put("role", role).finish()
  _ = client(admin.token)
    .request("/members/{member.id}/role", web.Request { method: "PUT", body: :json(body) })
  client(member.token)
}

pub fn new_stream(host: web.Client) -> Text {
  host.post_json<Created>("/streams", `{"title":"Sale"}`).id
}

pub fn encoder(host: web.Client, stream: Str, name: Str) -> web.Client {
  client(host.post_json<Key>("/streams/{stream}/encoders/{name}/key", `{}`).key)
}

// Returns the reply's status, if there was one.
pub fn upload(sender: web.Client, start_ms: Int, end_ms: Int, video: [u8]) -> u16? {
  request = web.Request { method: "POST", body: :bytes("video/mp2t", video) }
  sender.send("/segments?start_ms={start_ms}&end_ms={end_ms}", request).status()
}

pub fn mark(host: web.Client, stream: Str, start_ms: Int, end_ms: Int) -> Text {
  body =
    json.object().put("product", "tea").put("start_ms", start_ms).put("end_ms", end_ms).finish()
  host.post_json<Created>("/streams/{stream}/clips", body).id
}

pub fn correct(host: web.Client, clip: Str, start_ms: Int, end_ms: Int) {
  body = json.object().put("start_ms", start_ms).put("end_ms", end_ms).finish()
  _ = host.request("/clips/{clip}/times", web.Request { method: "PUT", body: :json(body) })
}

const large = web.Request { max_body: 128 << 20 }

// Fetches a clip's or a dispute's playlist.
pub fn playlist(viewer: web.Client, path: Url) -> Playlist {
  viewer.request(path, large).parse_json<Replay>().playlist
}

data Evidence is Json { footage: List<Segment> }

// Fetches a held clip's or a dispute's footage.
pub fn footage(viewer: web.Client, path: Url) -> List<Segment> {
  viewer.request(path, large).parse_json<Evidence>().footage
}

data EarlierEvidence is Json { earlier_footage: List<Segment> }

pub fn earlier_footage(support: web.Client, dispute: Str) -> List<Segment> {
  support.request("/disputes/{dispute}", large).parse_json<EarlierEvidence>().earlier_footage
}

pub fn preview(host: web.Client, stream: Str, end_ms: Int) -> Playlist {
  host.request(
    "/streams/{stream}/playlist?start_ms=0&end_ms={end_ms}",
    large,
  ).parse_json<Playlist>()
}

pub fn video(clip: Str, segment: Segment) -> List<u8> {
  id = segment.url.cut_last('/').1 else panic("a segment's address ends with its id")
  guest().request("/clips/{clip}/segments/{id}", large).body
}

// Panics unless the stream comes to have this many milliseconds of footage within `limit`.
pub fn await_footage(host: web.Client, stream: Str, covered_ms: Int, limit: Duration) {
  deadline = Clock.monotonic() + limit
  while preview(host, stream, 1 << 50).covered_ms != covered_ms {
    if Clock.monotonic() > deadline { panic("footage didn't expire") }
    _ = tasks.sleep(1s)
  }
}
