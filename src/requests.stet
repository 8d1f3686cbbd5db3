// The log of residents' requests.
import error
import json { Json }
import sql { Row }
import server/db { Page, Tx }
import server/http { Created }
import server/row_ids { Id }
import server/verbs { Verbs }
import ./access { Clerk, Requests, Viewer }
import ./catalog { Channel, Name, Paging }
import ./waiting { Language }

pub fn add_routes(edit router: http.Router<Text>) {
  router.change("POST /requests", log_request)
  router.query("GET /requests", list_requests)
  router.query("GET /requests/:id", show_request)
}

data Request is Row {
  id: Id<Requests>,
  department_id: Int,
  reference: Text,
  service_id: Int,
  channel: Channel,
  language: Language,
  received_at: Moment,
}

Request is Json { writes_null = true }

// The reference is the department's own case number, which keeps a request from being logged twice.
data NewRequest is Json {
  reference: Name,
  service_id: Int,
  channel: Channel,
  language: Language,
  received_at: Moment,
}

fn check_time(field: Str, at: Moment) {
  plausible = if waiting.is_plausible(at, Clock.now()) { some(at) } else { none }
  _ = error.check_field(field, plausible, "can't be in the future, or before 2000")
}

fn log_request(clerk: Clerk, edit tx: Tx, new: NewRequest) -> Created<Request> {
  check_time("received_at", new.received_at)
  service = tx.one<Int>("select id from {access.own_services(clerk)} where id = {new.service_id}")
  service_id = error.check_field("service_id", service, "must be one of your department's services")
  added = tx.execute_one<Request>("""
    insert into {access.own_requests(clerk)}
      (department_id, reference, service_id, channel, language, received_at)
    values ({clerk.department_id}, {new.reference}, {service_id}, {new.channel}, {new.language},
      {new.received_at})
    on conflict do nothing returning *
    """)
  Created(
    added else fail error.conflict("That reference is already logged.", code: "already_logged")
  )
}

fn show_request(viewer: Viewer, edit tx: Tx, id: Int) -> Request {
  error.found(tx.find<Request>(access.visible_requests(viewer), id))
}

data Filter is http.Query {
  department_id: Int? = none,
  reference: Text? = none,
  service_id: Int? = none,
  channel: Channel? = none,
  language: Language? = none,
}

fn list_requests(viewer: Viewer, edit tx: Tx, filter: Filter, paging: Paging) -> Page<Request> {
  var rows = access.visible_requests(viewer)
  if filter.department_id is some(id) { rows = rows.where("department_id = {id}") }
  if filter.reference is some(reference) { rows = rows.where("reference = {reference}") }
  if filter.service_id is some(id) { rows = rows.where("service_id = {id}") }
  if filter.channel is some(channel) { rows = rows.where("channel = {channel}") }
  if filter.language is some(language) { rows = rows.where("language = {language}") }
  tx.page<Request>(rows, "id", paging.page())
}
