// Logs the replies to a request. waiting.stet has the rule for which of them stops its clock.
import error
import json { Json }
import sql { Row }
import server/db { Page, Tx }
import server/http { Created }
import server/verbs { Verbs }
import ./access { Clerk, Login, Viewer }
import ./catalog { Paging }
import ./fields
import ./logged { Logged, find_not_withdrawn }
import ./requests { Request }
import ./waiting { Reply, ReplyLanguage }

pub fn add_routes(edit router: http.Router<Login>) {
  router.change("POST /requests/:id/replies", log_reply)
  router.query("GET /requests/:id/replies", list_replies)
}

// Returns the request, so that the department sees whether its clock is still running.
pub fn add(clerk: Clerk, edit tx: Tx, id: Int, request: Logged, reply: Reply) -> Request {
  rows = access.own_requests(clerk)
  tx.execute("""
    insert into {access.own_replies(clerk, id)} (language, sent_at)
    values ({reply.language}, {reply.sent_at})
    """)
  answered_at = waiting.answered_after(request.language, request.answered_at, reply)
  tx.must_change("update {rows} set answered_at = {answered_at} where id = {id}")
  requests.find(edit tx, rows.read_only(), id)
}

fn log_reply(clerk: Clerk, edit tx: Tx, id: Int, reply: Reply) -> Created<Request> {
  request = error.found(find_not_withdrawn(edit tx, access.own_requests(clerk).read_only(), id))
  fields.check_time("sent_at", reply.sent_at)
  is_in_order = reply.sent_at >= request.received_at
  fields.check("sent_at", is_in_order, "can't be before the request was received")
  Created(add(clerk, edit tx, id, request, reply))
}

data LoggedReply is Json, Row { id: Int, language: ReplyLanguage, sent_at: Moment }

fn list_replies(viewer: Viewer, edit tx: Tx, id: Int, paging: Paging) -> Page<LoggedReply> {
  _ = requests.find(edit tx, access.visible_requests(viewer), id)
  replies = access.visible_replies(viewer).where("request_id = {id}")
  tx.page<LoggedReply>(replies, "id", paging.page())
}
