// The log of residents' requests, and of the replies to them.
import error
import format { Flat }
import json { Json }
import sql { Row }
import unicode
import server/db { Page, Tx }
import server/http { Created }
import server/verbs { Verbs }
import ./access { Clerk, Login, Officer, Requests, Viewer }
import ./catalog { Channel, Paging }
import ./due_times
import ./logged { Logged, with_waits }
import ./matters
import ./queries
import ./waiting { Language, Reply, ReplyLanguage }

pub fn add_routes(edit router: http.Router<Login>) {
  router.change("POST /requests", log_request)
  router.query("GET /requests", list_requests)
  router.query("GET /requests/:id", show_request)
  router.change("POST /requests/:id/replies", log_reply)
  router.query("GET /requests/:id/replies", list_replies)
  router.change("POST /requests/:id/answered_with", settle)
  router.change("POST /requests/:id/withdrawal", withdraw)
}

// A request as it's shown. Only `due_at` and `is_late` depend on the targets.
pub data Request { logged: Flat<Logged>, due_at: Moment?, is_late: Bool }
pub Request is Row
Request is Json { writes_null = true }

fn as_shown(requests: sql.Rows<Requests>) -> sql.Rows<Request> {
  "select * from {due_times.added_to(with_waits(requests), :few)} as request"
}

fn find(edit tx: Tx, requests: sql.Rows<Requests>, id: Int) -> Request {
  error.found(tx.find<Request>(as_shown(requests), id))
}

// The department's own case number, which keeps a request from being logged twice. An accented
// letter counts the same however it's spelt.
type Reference = Text
  where 1 <= unicode.nfc(it).char_count() <= 100 and unicode.trim(it) == it,
    "must have 1 to 100 characters, with no space at either end",
    not it.chars.any(c => is_unseen(c)), "can't have a control character, or one that doesn't show"

const blank_in_braille = '\u{2800}'

fn is_unseen(c: Char) -> Bool {
  unicode.category(c) is :control | :format | :line_separator | :paragraph_separator
    or unicode.is_default_ignorable(c)
    or c == blank_in_braille
}

// A reference is stored as it was sent, and matches any Unicode spelling of the same letters.
fn with_reference(requests: sql.Rows<Requests>, reference: Str) -> sql.Rows<Requests> {
  requests.where("normalize(reference) = normalize({reference})")
}

data NewRequest is Json {
  reference: Reference,
  service_id: Int,
  channel: Channel,
  language: Language,
  received_at: Moment,
}

fn check_time(field: Str, at: Moment) {
  plausible = if waiting.is_plausible(at, Clock.now()) { some(at) } else { none }
  _ = error.check_field(field, plausible, "can't be in the future, or before 2000")
}

fn already_logged() -> error.Error {
  error.conflict("That reference is already logged.", code: "already_logged")
}

fn log_request(clerk: Clerk, edit tx: Tx, new: NewRequest) -> Created<Request> {
  check_time("received_at", new.received_at)
  service = tx.one<Int>("select id from {access.own_services(clerk)} where id = {new.service_id}")
  service_id = error.check_field("service_id", service, "must be one of your department's services")
  requests = access.own_requests(clerk)

  // Withdrawn ones are passed over here, since in SQL that can have Postgres scan all of
  // `logged_once`.
  same = with_reference(requests.read_only(), new.reference)
  withdrawals = tx.all<Moment?>("select withdrawn_at from {same}")
  if withdrawals.has(none) { fail already_logged() }

  added = tx.execute_one<Int>("""
    insert into {requests}
      (department_id, reference, service_id, channel, language, received_at)
    values ({clerk.department_id}, {new.reference}, {service_id}, {new.channel}, {new.language},
      {new.received_at})
    on conflict (reference, department_id) where withdrawn_at is null do nothing returning id
    """)
  id = added else fail already_logged()
  Created(find(edit tx, requests.read_only(), id))
}

fn show_request(viewer: Viewer, edit tx: Tx, id: Int) -> Request {
  find(edit tx, access.visible_requests(viewer), id)
}

data Filter is http.Query {
  department_id: Int? = none,
  reference: Text? = none,
  service_id: Int? = none,
  channel: Channel? = none,
  language: Language? = none,
  is_waiting: Bool? = none,
  is_withdrawn: Bool? = none,
  is_late: Bool? = none,
}

fn list_requests(
  viewer: Viewer,
  edit tx: Tx,
  sent: http.Request,
  filter: Filter,
  paging: Paging,
) -> Page<Request> {
  queries.check_all_used(sent, queries.names_in<Filter> + queries.names_in<Paging>)
  var rows = access.visible_requests(viewer)
  if filter.department_id is some(id) { rows = rows.where("department_id = {id}") }
  if filter.reference is some(reference) { rows = with_reference(rows, reference) }
  if filter.service_id is some(id) { rows = rows.where("service_id = {id}") }
  if filter.channel is some(channel) { rows = rows.where("channel = {channel}") }
  if filter.language is some(language) { rows = rows.where("language = {language}") }
  if filter.is_waiting is some(wanted) {
    rows = rows.where("(answered_at is null and withdrawn_at is null) = {wanted}")
  }

  if filter.is_withdrawn is some(wanted) {
    rows = rows.where("(withdrawn_at is not null) = {wanted}")
  }

  var shown = as_shown(rows)
  if filter.is_late is some(wanted) { shown = shown.where("is_late = {wanted}") }
  tx.page<Request>(shown, "id", paging.page())
}

fn find_not_withdrawn(edit tx: Tx, requests: sql.Rows<Requests>, id: Int) -> Logged {
  request = error.found(tx.find<Logged>(with_waits(requests), id))
  if request.withdrawn_at is not none {
    fail error.conflict("That request was withdrawn.", code: "withdrawn")
  }

  request
}

// Returns the request, so that the department sees whether its clock is still running.
fn add_reply(clerk: Clerk, edit tx: Tx, id: Int, request: Logged, reply: Reply) -> Request {
  requests = access.own_requests(clerk)
  tx.execute("""
    insert into {access.own_replies(clerk, id)} (language, sent_at)
    values ({reply.language}, {reply.sent_at})
    """)
  answered_at = waiting.answered_after(request.language, request.answered_at, reply)
  tx.must_change("update {requests} set answered_at = {answered_at} where id = {id}")
  find(edit tx, requests.read_only(), id)
}

fn log_reply(clerk: Clerk, edit tx: Tx, id: Int, reply: Reply) -> Created<Request> {
  request = find_not_withdrawn(edit tx, access.own_requests(clerk).read_only(), id)
  check_time("sent_at", reply.sent_at)
  in_order = if reply.sent_at >= request.received_at { some(reply.sent_at) } else { none }
  _ = error.check_field("sent_at", in_order, "can't be before the request was received")
  Created(add_reply(clerk, edit tx, id, request, reply))
}

// Returns the reply that stopped this request's clock. Another department's request is refused
// just as an unknown one is, so that nothing is given away about it.
fn find_answer(clerk: Clerk, edit tx: Tx, id: Int) -> Reply {
  found = tx.find<Logged>(with_waits(access.own_requests(clerk).read_only()), id)
  request = error.check_field("request_id", found, "must be one of your department's requests")
  if request.withdrawn_at is not none {
    fail error.conflict("The request in request_id was withdrawn.", code: "withdrawn")
  }

  answered_at = request.answered_at
    else fail error.conflict("The request in request_id is still waiting.", code: "not_answered")
  tx.one<Reply>("""
    select language, sent_at from {access.own_replies(clerk, id)}
    where sent_at = {answered_at} and language in ({request.language}, 'bilingual')
    order by id limit 1
    """)
    else panic("the database only lets a clock stop at such a reply")
}

data Settlement is Json { request_id: Int }

// Logs another request's answer as a reply to this one too. Like any other reply, it leaves the
// clock alone if it's in the wrong language for this request. Either way, the two are one matter.
fn settle(clerk: Clerk, edit tx: Tx, id: Int, settlement: Settlement) -> Created<Request> {
  request = find_not_withdrawn(edit tx, access.own_requests(clerk).read_only(), id)
  other = if settlement.request_id != id { some(settlement.request_id) } else { none }
  other_id = error.check_field("request_id", other, "can't be this request")
  answer = find_answer(clerk, edit tx, other_id)
  in_order = if answer.sent_at >= request.received_at { some(answer) } else { none }
  _ = error.check_field("request_id", in_order, "was answered before this request was received")
  matters.join(clerk, edit tx, id, other_id)
  Created(add_reply(clerk, edit tx, id, request, answer))
}

data LoggedReply is Json, Row { id: Int, language: ReplyLanguage, sent_at: Moment }

fn list_replies(viewer: Viewer, edit tx: Tx, id: Int, paging: Paging) -> Page<LoggedReply> {
  _ = find(edit tx, access.visible_requests(viewer), id)
  replies = access.visible_replies(viewer).where("request_id = {id}")
  tx.page<LoggedReply>(replies, "id", paging.page())
}

type Reason = Text
  where not unicode.trim(it).is_empty() and it.char_count() <= 1000,
    "must have 1 to 1000 characters"

data Withdrawal is Json { reason: Reason }

// This is how a mistake is mended. The request stays in the log, and its reference is free to be
// logged again.
fn withdraw(officer: Officer, edit tx: Tx, id: Int, withdrawal: Withdrawal) -> Request {
  requests = access.requests_to_withdraw(officer)
  _ = find_not_withdrawn(edit tx, requests.read_only(), id)
  account_id = officer.account_id()
  tx.must_change("""
    update {requests}
    set withdrawn_at = now(), withdrawn_by = {account_id}, withdrawn_because = {withdrawal.reason}
    where id = {id}
    """)
  find(edit tx, requests.read_only(), id)
}
