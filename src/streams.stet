// The routes for a host's streams.
import json { Json }
import server/http { Created, Reply, Request, Response, SignedIn }
import server/verbs { Verbs }
import ./state { Stream, Title, database }

pub fn add_routes(edit router: http.Router<Text>) { router.write("POST /streams", create) }

data NewStream is Json { title: Title }
data StreamView is Json { id: Text, title: Text }

fn create(caller: SignedIn<Text>, request: Request, new: NewStream) -> Response {
  database.write(request, caller, (state, tx) => {
    id = tx.new_id()
    state.streams.insert(id, Stream { host: tx.user_id, title: new.title })
    Created(StreamView { id, title: new.title }).respond()
  })
}
