// Lists the requests that fit a query.
import server/db { Page, Tx }
import server/http
import server/verbs { Verbs }
import ./access { Login, Viewer }
import ./catalog { Channel, Paging }
import ./queries
import ./references { with_reference }
import ./requests { Request }
import ./waiting { Language }

pub fn add_routes(edit router: http.Router<Login>) { router.query("GET /requests", list_requests) }

data Filter is http.Query {
  department_id: Int? = none,
  reference: Text? = none,
  service_id: Int? = none,
  channel: Channel? = none,
  language: Language? = none,
  is_waiting: Bool? = none,
  is_withdrawn: Bool? = none,
  is_late: Bool? = none,
}

fn list_requests(
  viewer: Viewer,
  edit tx: Tx,
  sent: http.Request,
  filter: Filter,
  paging: Paging,
) -> Page<Request> {
  queries.check_all_used(sent, queries.names_in<Filter> + queries.names_in<Paging>)
  var rows = access.visible_requests(viewer)
  if filter.department_id is some(id) { rows = rows.where("department_id = {id}") }
  if filter.reference is some(reference) { rows = with_reference(rows, reference) }
  if filter.service_id is some(id) { rows = rows.where("service_id = {id}") }
  if filter.channel is some(channel) { rows = rows.where("channel = {channel}") }
  if filter.language is some(language) { rows = rows.where("language = {language}") }
  if filter.is_waiting is some(wanted) {
    rows = rows.where("(answered_at is null and withdrawn_at is null) = {wanted}")
  }

  if filter.is_withdrawn is some(wanted) {
    rows = rows.where("(withdrawn_at is not null) = {wanted}")
  }

  var shown = requests.as_shown(rows)
  if filter.is_late is some(wanted) { shown = shown.where("is_late = {wanted}") }
  tx.page<Request>(shown, "id", paging.page())
}
