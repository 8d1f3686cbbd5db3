// Settles a repeat request with the answer that another request had.
import error
import json { Json }
import server/db { Tx }
import server/http { Created }
import server/verbs { Verbs }
import ./access { Clerk, Login }
import ./fields
import ./logged { find_not_withdrawn }
import ./matters
import ./replies
import ./requests { Request }
import ./waiting { Reply }

pub fn add_routes(edit router: http.Router<Login>) {
  router.change("POST /requests/:id/answered_with", settle)
}

// Returns the reply that stopped this request's clock. Another department's request is refused
// just as an unknown one is, so that nothing is given away about it.
fn find_answer(clerk: Clerk, edit tx: Tx, id: Int) -> Reply {
  own = access.own_requests(clerk).read_only()
  found = find_not_withdrawn(edit tx, own, id, "The request in request_id was withdrawn.")
  request = error.check_field("request_id", found, "must be one of your department's requests")
  answered_at = request.answered_at
    else fail error.conflict("The request in request_id is still waiting.", code: "not_answered")
  tx.one<Reply>("""
    select language, sent_at from {access.own_replies(clerk, id)}
    where sent_at = {answered_at} and language in ({request.language}, 'bilingual')
    order by id limit 1
    """)
    else panic("the database only lets a clock stop at such a reply")
}

data Settlement is Json { request_id: Int }

// Logs another request's answer as a reply to this one too. Like any other reply, it leaves the
// clock alone if it's in the wrong language for this request. Either way, the two are one matter.
fn settle(clerk: Clerk, edit tx: Tx, id: Int, settlement: Settlement) -> Created<Request> {
  request = error.found(find_not_withdrawn(edit tx, access.own_requests(clerk).read_only(), id))
  other_id = settlement.request_id
  fields.check("request_id", other_id != id, "can't be this request")
  answer = find_answer(clerk, edit tx, other_id)
  is_in_order = answer.sent_at >= request.received_at
  fields.check("request_id", is_in_order, "was answered before this request was received")
  matters.join(clerk, edit tx, id, other_id)
  Created(replies.add(clerk, edit tx, id, request, answer))
}
