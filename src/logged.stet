// A request as it was logged, with its wait. Nothing here depends on the targets.
import error
import json { Json }
import sql { Row }
import server/db { Tx }
import server/row_ids { Id }
import ./access { Requests }
import ./catalog { Channel }
import ./waiting { Language }

pub data Logged {
  id: Id<Requests>,
  department_id: Int,
  reference: Text,
  service_id: Int,
  channel: Channel,
  language: Language,
  received_at: Moment,
  answered_at: Moment?,
  wait_seconds: Int?,
  withdrawn_at: Moment?,
  withdrawn_by: Int?,
  withdrawn_because: Text?,
}

pub Logged is Row
pub Logged is Json { writes_null = true }

// Gives each request its wait, in whole seconds. One that's unanswered has waited until now, which
// is no time at all if a department's clock was ahead and it's yet to be received by ours. One
// that's withdrawn has no wait.
pub fn with_waits(requests: sql.Rows<Requests>) -> sql.Rows<Logged> {
  """
    select request.*,
      case when withdrawn_at is null then
        greatest(0, floor(date_part('epoch', coalesce(answered_at, now()) - received_at)))::bigint
      end as wait_seconds
    from {requests}
    """
}

// Finds a request to act on. It returns none if that isn't one of these, and fails with 409 and the
// given message if it was withdrawn.
pub fn find_not_withdrawn(
  edit tx: Tx,
  requests: sql.Rows<Requests>,
  id: Int,
  take message: error.Sentence = "That request was withdrawn.",
) -> Logged? {
  request = try tx.find<Logged>(with_waits(requests), id)
  if request.withdrawn_at is not none { fail error.conflict(message, code: "withdrawn") }
  request
}
