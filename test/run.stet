// A check of the built server, for what a simulation can't show: real sockets and files.
import exec
import json { Json }
import settings
import unix
import web

data Login is Json { name: Text, password: Text }
data Joined is Json { id: Text, token: Text }
data Stream is Json { title: Text }

const password = "a long password"

fn client(url: Url, token: Str) -> web.Client {
  web.Client { site: web.site(url), auth: web.bearer_from_secret(copy token, url) }
}

// Starts the server, and waits until it says that it's ready.
fn start() -> exec.Child {
  program = settings.program("PROGRAM") else panic("PROGRAM isn't set")
  options = exec.Start {
    output: :pipe,
    error: :inherit,
    settings: [
      exec.EnvVar { name: "ADMIN_NAME", value: "admin" },
      exec.EnvVar { name: "ADMIN_PASSWORD", value: password },
    ],
    overrides: exec.any_environment(),
  }

  :started(server) = exec.start(program, options) else panic("the server didn't start")
  if Exec.stream(server, :output)?.next() is none { panic("the server didn't start") }
  server
}

fn main() {
  url = settings.url("URL") else panic("URL isn't set")
  var server = start()
  guest = web.Client { site: web.site(url) }
  admin = guest.post_json<Joined>("/login", json.encode(Login { name: "admin", password }))
  ann = guest.post_json<Joined>("/join", json.encode(Login { name: "ann", password }))
  appointment = web.Request { method: "PUT", body: :json(`{"role":"host"}`) }
  _ = client(url, admin.token).request("/members/{ann.id}/role", appointment)
  api = client(url, ann.token)

  // The role is really on the disk.
  _ = exec.stop(server, :kill, 0s)
  server = start()
  _ = api.post_json<Stream>("/streams", json.encode(Stream { title: "Sale" }))

  // On Windows, :term is a kill.
  stopped = exec.stop(server, :term, 10s)
  if stopped is not :exited(0) and Process.system() is not :windows {
    panic("the server didn't stop cleanly")
  }
}
