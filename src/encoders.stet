// Each of a stream's two encoders has a key, which lets it upload there and do nothing else.
import codec
import server/auth
import server/http { Request, Response }
import server/verbs { Verbs }
import ./access { Host }
import ./state { EncoderKey, database, encoder_id }
import ./timeline { Encoder }

pub fn add_routes(edit router: http.Router<Text>) {
  router.write("POST /streams/:id/encoders/:encoder/key", issue_key)
  router.write("DELETE /streams/:id/encoders/:encoder/key", revoke_key)
}

pub fn sign_in(request: http.SignInRequest) -> auth.SignIn<Text> {
  outcome = auth.by_hash(request.bearer(), hash => {
    (id, _) =
      database.state().encoder_keys.find(it => it.hash, codec.hex(hash)) else return :unknown
    :found(id, 0)
  })

  auth.restrict_to_routes_of_kind("encoder", outcome)
}

// The new key replaces any that the encoder had.
fn issue_key(host: Host, request: Request, id: Str, encoder: Encoder) -> Response {
  token = auth.new_token()
  database.write(request, host.caller, (state, tx) => {
    access.require_own_stream(state, tx, id)
    key = EncoderKey { stream: id, encoder, hash: codec.hex(token.hash) }
    state.encoder_keys.put(encoder_id(id, encoder), key)
    http.json(201, "\{}").with_token("key", token)
  })
}

fn revoke_key(host: Host, request: Request, id: Str, encoder: Encoder) -> Response {
  database.write(request, host.caller, (state, tx) => {
    access.require_own_stream(state, tx, id)
    state.encoder_keys.remove(encoder_id(id, encoder))
    http.empty(204)
  })
}
