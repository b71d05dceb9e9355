// A store for the product clips of livestreams. NOTES.md lists what must never happen.
import cores
import settings
import system
import server/attachments
import server/auth
import server/config
import server/http
import server/members
import server/saved_state
import ./access { Role }
import ./accounts
import ./clips
import ./disputes
import ./encoders
import ./expiry { Retention }
import ./holds
import ./segments
import ./state { database }
import ./streams

const default_hold = 30 * 24h
const default_host_quota = 1 << 40

fn add_routes(edit router: http.Router<Text>) {
  accounts.add_routes(edit router)
  streams.add_routes(edit router)
  encoders.add_routes(edit router)
  segments.add_routes(edit router)
  clips.add_routes(edit router)
  holds.add_routes(edit router)
  disputes.add_routes(edit router)
  expiry.add_jobs(edit router)
  router.health("/healthz", () => true)
}

fn sign_in(request: http.SignInRequest) -> auth.SignIn<Text> {
  encoder = encoders.sign_in(request)
  if encoder is :known(_) { return encoder }
  members.identify_caller(request, database.members())
}

fn main() {
  system.private_file_modes()  // so that this machine's other users can't read what it saves
  host = settings.host("HOST") else "127.0.0.1"
  port = settings.port("PORT") else 8080
  http_config = http.Config { max_body: 65_536, staff_role: Role.admin.rank, logged_params: ["id"] }
  retention = Retention {
    period: settings.duration("RETENTION") else 72h,
    hold: settings.duration("HOLD") else default_hold,
  }

  files = attachments.Options {
    max_bytes_per_owner: settings.size("HOST_QUOTA", :binary, min: 1, max: Size.largest(), unit: 1)
      else default_host_quota,
    max_files_per_owner: 10_000_000,
  }

  // Check the settings first, since opening the data may upgrade it, and that can't be undone.
  http_config.validate(host)
  with saved_state.Store = database.open(saved_state.Options { files }) {
    members.add_admin_from_env("ADMIN_NAME", "ADMIN_PASSWORD", database, Role.admin.rank)
    cores.each(config.core_count(port), _ => {
      with settings.Given = settings.give(retention) {
        http.serve(
          host,
          port,
          http_config,
          sign_in,
          http.coded_errors,
          add_routes,
          store: database.upkeep(),
        )
      }
    })
  }
}
