// Logs a resident's request, and shows it.
import error
import format { Flat }
import json { Json }
import sql { Row }
import server/db { Tx }
import server/http { Created }
import server/verbs { Verbs }
import ./access { Clerk, Login, Requests, Viewer }
import ./catalog { Channel }
import ./due_times
import ./fields
import ./logged { Logged, with_waits }
import ./references { Reference }
import ./waiting { Language }

pub fn add_routes(edit router: http.Router<Login>) {
  router.change("POST /requests", log_request)
  router.query("GET /requests/:id", show_request)
}

// A request as it's shown. Only `due_at` and `is_late` depend on the targets.
pub data Request { logged: Flat<Logged>, due_at: Moment?, is_late: Bool }
pub Request is Row
pub Request is Json { writes_null = true }

pub fn as_shown(requests: sql.Rows<Requests>) -> sql.Rows<Request> {
  "select * from {due_times.added_to(with_waits(requests), :few)} as request"
}

pub fn find(edit tx: Tx, requests: sql.Rows<Requests>, id: Int) -> Request {
  error.found(tx.find<Request>(as_shown(requests), id))
}

data NewRequest is Json {
  reference: Reference,
  service_id: Int,
  channel: Channel,
  language: Language,
  received_at: Moment,
}

fn log_request(clerk: Clerk, edit tx: Tx, new: NewRequest) -> Created<Request> {
  fields.check_time("received_at", new.received_at)
  service = tx.one<Int>("select id from {access.own_services(clerk)} where id = {new.service_id}")
  _ = error.check_field("service_id", service, "must be one of your department's services")
  id = insert_once(clerk, edit tx, new)
    else fail error.conflict("That reference is already logged.", code: "already_logged")
  Created(find(edit tx, access.own_requests(clerk).read_only(), id))
}

// Returns the new request's id, or none if its reference is taken. That's tested twice:
// - Only the lookup finds another spelling. The unique index can't, since earlier builds logged
//   some references in two.
// - Only `on conflict` deals with the same spelling being logged at this moment, which the lookup
//   can't see yet. Without it, that clash on the index would be a 500.
fn insert_once(clerk: Clerk, edit tx: Tx, new: NewRequest) -> Int? {
  requests = access.own_requests(clerk)
  if references.is_taken(edit tx, requests.read_only(), new.reference) { return none }
  tx.execute_one<Int>("""
    insert into {requests}
      (department_id, reference, service_id, channel, language, received_at)
    values ({clerk.department_id}, {new.reference}, {new.service_id}, {new.channel}, {new.language},
      {new.received_at})
    on conflict (reference, department_id) where withdrawn_at is null do nothing returning id
    """)
}

fn show_request(viewer: Viewer, edit tx: Tx, id: Int) -> Request {
  find(edit tx, access.visible_requests(viewer), id)
}
