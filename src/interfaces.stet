// An interface is one request-and-acknowledge handshake, whose traces are mined together. It can't
// be changed, because its traces were judged by what it says.
import error
import json { Json }
import sql { Row }
import server/db { Tx }
import server/http { Created, SignedIn }
import server/row
import server/row_ids { Id }
import server/verbs { Verbs }
import ./access { Interfaces }

pub fn add_routes(edit router: http.Router<Text>) {
  router.change("POST /interfaces", add_interface)
}

pub data Interface is Json, Row {
  id: Id<Interfaces>,
  name: Text,
  allows_overlap: Bool,
  request_signal: Text,
  acknowledge_signal: Text,
}

type Name = Text where 1 <= it.char_count() <= 100
type SignalName = Text where 1 <= it.size <= 1_000

data NewInterface is Json {
  name: Name,
  allows_overlap: Bool,
  request_signal: SignalName = "req",
  acknowledge_signal: SignalName = "ack",
}

fn add_interface(caller: SignedIn<Text>, edit tx: Tx, new: NewInterface) -> Created<Interface> {
  if new.request_signal == new.acknowledge_signal {
    fail error.bad_request("each signal needs a different name")
  }

  Created(row.required(tx.execute_one<Interface>("""
    insert into {access.interfaces(caller.owner())}
      (name, allows_overlap, request_signal, acknowledge_signal)
    values ({new.name}, {new.allows_overlap}, {new.request_signal}, {new.acknowledge_signal})
    returning *
    """)))
}
