// Requests that `answered_with` has joined, directly or through others, are one matter. This keeps
// track of them, and overlap.stet allows for them in the margins.
import sql { Row }
import server/db { Tx }
import ./access { Clerk, Officer }
import ./catalog { Channel }
import ./joined { Joined }
import ./waiting { Language }

fn matter_of(clerk: Clerk, edit tx: Tx, request_id: Int) -> Int? {
  tx.one<Int>("select matter_id from {access.own_joins(clerk)} where request_id = {request_id}")
}

// Makes one matter of two requests, and of all that either was joined to. A matter goes by the id
// of one of its requests.
pub fn join(clerk: Clerk, edit tx: Tx, id: Int, other_id: Int) {
  (own, other) = (matter_of(clerk, edit tx, id), matter_of(clerk, edit tx, other_id))
  matter_id = other else own else other_id
  for (request_id, current) in [(id, own), (other_id, other)] {
    match current {
      none => tx.execute("""
        insert into {access.own_joins(clerk).under_parent(request_id)} (matter_id)
        values ({matter_id}) on conflict (request_id) do nothing
        """)
      some(merged) => if merged != matter_id {
        tx.execute(
          "update {access.own_joins(clerk)} set matter_id = {matter_id} where matter_id = {merged}"
        )
      }
    }
  }
}

// ## For the report

// A request, with its value of the measure being compared. Its promise, in seconds or working days,
// is null if that measure takes no account of promises.
pub data Measured is Row {
  id: Int,
  service_id: Int,
  channel: Channel,
  seconds: Int?,
  working_days: Int?,
  language: Language,
  value: Int?,
}

// A list is null if that language has no joined requests.
pub data Gathered is Row {
  service_id: Int,
  channel: Channel,
  seconds: Int?,
  working_days: Int?,
  welsh_joined: List<Joined>?,
  english_joined: List<Joined>?,
}

// Gathers those of the requests that are joined to another, by category and promise. The totals
// don't do this themselves, since `array_agg` would keep them to one core.
pub fn gather_joined(officer: Officer, requests: sql.Rows<Measured>) -> sql.Rows<Gathered> {
  """
    select service_id, channel, seconds, working_days,
      array_agg(concat(matter_id, ':', value)) filter (where language = 'welsh') as welsh_joined,
      array_agg(concat(matter_id, ':', value)) filter (where language = 'english') as english_joined
    from {requests} as request
    join {access.joins_to_report(officer)} on joined.request_id = request.id
    group by service_id, channel, seconds, working_days
    """
}
