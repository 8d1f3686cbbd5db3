// Logs a resident's request, and shows it.
import error
import format { Flat }
import json { Json }
import sql { Row }
import server/db { Tx }
import server/http { Created }
import server/verbs { Verbs }
import ./access { Clerk, Login, Requests, Viewer }
import ./catalog { Channel }
import ./due_times
import ./logged { Logged, with_waits }
import ./references { Reference, with_reference }
import ./waiting { Language }

pub fn add_routes(edit router: http.Router<Login>) {
  router.change("POST /requests", log_request)
  router.query("GET /requests/:id", show_request)
}

// A request as it's shown. Only `due_at` and `is_late` depend on the targets.
pub data Request { logged: Flat<Logged>, due_at: Moment?, is_late: Bool }
pub Request is Row
pub Request is Json { writes_null = true }

pub fn as_shown(requests: sql.Rows<Requests>) -> sql.Rows<Request> {
  "select * from {due_times.added_to(with_waits(requests), :few)} as request"
}

pub fn find(edit tx: Tx, requests: sql.Rows<Requests>, id: Int) -> Request {
  error.found(tx.find<Request>(as_shown(requests), id))
}

data NewRequest is Json {
  reference: Reference,
  service_id: Int,
  channel: Channel,
  language: Language,
  received_at: Moment,
}

pub fn check_time(field: Str, at: Moment) {
  plausible = if waiting.is_plausible(at, Clock.now()) { some(at) } else { none }
  _ = error.check_field(field, plausible, "can't be in the future, or before 2000")
}

fn already_logged() -> error.Error {
  error.conflict("That reference is already logged.", code: "already_logged")
}

fn log_request(clerk: Clerk, edit tx: Tx, new: NewRequest) -> Created<Request> {
  check_time("received_at", new.received_at)
  service = tx.one<Int>("select id from {access.own_services(clerk)} where id = {new.service_id}")
  service_id = error.check_field("service_id", service, "must be one of your department's services")
  requests = access.own_requests(clerk)

  // Withdrawn ones are passed over here, since in SQL that can have Postgres scan all of
  // `logged_once`.
  same = with_reference(requests.read_only(), new.reference)
  withdrawals = tx.all<Moment?>("select withdrawn_at from {same}")
  if withdrawals.has(none) { fail already_logged() }

  added = tx.execute_one<Int>("""
    insert into {requests}
      (department_id, reference, service_id, channel, language, received_at)
    values ({clerk.department_id}, {new.reference}, {service_id}, {new.channel}, {new.language},
      {new.received_at})
    on conflict (reference, department_id) where withdrawn_at is null do nothing returning id
    """)
  id = added else fail already_logged()
  Created(find(edit tx, requests.read_only(), id))
}

fn show_request(viewer: Viewer, edit tx: Tx, id: Int) -> Request {
  find(edit tx, access.visible_requests(viewer), id)
}
