// Who may do what. Handlers take one of these callers, and don't test a role themselves.
import error
import json { Json }
import server/http { SignedIn }
import server/verbs { NoDatabase }
import ./state { State, Stream }

// A member has one role, and a higher rank doesn't include the lower ones. So nobody both sells
// products and settles disputes about them. Ranks are saved with the accounts, so keep them fixed.
pub table Role | rank: Int {
  member       | 0
  host         | 1
  support      | 2
  admin        | 3
}

pub Role is Json

fn require_role(caller: SignedIn<Text>, allowed: [Role]) {
  if not allowed.any(role => role.rank == caller.role) { fail error.forbidden(code: "wrong_role") }
}

pub check Host { pub readonly caller: SignedIn<Text> }

pub Host is verbs.Caller<Text> {
  checks = ["host"]

  fn admit(take by: SignedIn<Text>, _given: (), edit _tx: NoDatabase) -> Host {
    require_role(by, [:host])
    Host { caller: by }
  }
}

// Someone who may look inside streams: a host in their own, and support in all of them.
pub check Insider { pub readonly caller: SignedIn<Text> }

pub Insider is verbs.Caller<Text> {
  checks = ["host or support"]

  fn admit(take by: SignedIn<Text>, _given: (), edit _tx: NoDatabase) -> Insider {
    require_role(by, [:host, :support])
    Insider { caller: by }
  }
}

// Another host's stream gets 404, as if it didn't exist.
pub fn Insider.stream(self, state: State, id: Str) -> Stream {
  stream = error.found(state.streams.get(id))
  if stream.host != @caller.id and @caller.role != Role.support.rank { fail error.not_found() }
  stream
}
