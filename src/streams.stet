// The routes for a host's streams.
import json { Json }
import server/http { Created, Reply, Request, Response }
import server/verbs { Verbs }
import ./access { Host, Insider }
import ./paging { Page }
import ./state { Stream, Title, database }

pub fn add_routes(edit router: http.Router<Text>) {
  router.write("POST /streams", create)
  router.read("GET /streams", list)
  router.read("GET /streams/:id", show)
}

data NewStream is Json { title: Title }
data StreamView is Json { id: Text, title: Text, host: Text }

fn view(id: Str, stream: Stream) -> StreamView {
  StreamView { id, title: stream.title, host: stream.host }
}

fn create(host: Host, request: Request, new: NewStream) -> Response {
  database.write(request, host.caller, (state, tx) => {
    access.require_present_role(tx, :host)
    id = tx.new_id()
    stream = Stream { host: tx.user_id, title: new.title }
    state.streams.insert(id, stream)
    Created(view(id, stream)).respond()
  })
}

fn list(host: Host, request: Request, wanted: paging.Wanted) -> Page<StreamView> {
  database.read(request, state => {
    newest_first = state.streams.all_with_key(it => it.host, host.caller.id).reversed()
    paging.reply(newest_first.page(wanted.from, wanted.limit, (id, stream) => view(id, stream)))
  })
}

fn show(insider: Insider, request: Request, id: Str) -> StreamView {
  database.read(request, state => view(id, insider.stream(state, id)))
}
