// The council's promises of how soon it replies. A target is never changed, only overridden.
// due_times.stet works out what they mean for each request.
import error
import json { Json }
import sql { Row }
import time { Date }
import server/db { Page, Tx }
import server/http { Created }
import server/row
import server/verbs { Verbs }
import ./access { Login, Officer, Viewer }
import ./catalog { Channel, Paging }

pub fn add_routes(edit router: http.Router<Login>) {
  router.change("POST /targets", set_target)
  router.query("GET /targets", list_targets)
}

type FirstDay = Date where it.year >= 2000, "can't be before 2000"
type Seconds = Int where 1 <= it <= 31_536_000
type WorkingDays = Int where 1 <= it <= 250

data NewTarget is Json {
  channel: Channel,
  from: FirstDay,
  service_id: Int? = none,
  seconds: Seconds? = none,
  working_days: WorkingDays? = none,
}

data Target is Row {
  id: Int,
  channel: Channel,
  first_day: Date,
  service_id: Int?,
  seconds: Int?,
  working_days: Int?,
  set_by: Int,
  set_at: Moment,
}

Target is Json {
  writes_null = true
  first_day as "from"
}

fn set_target(officer: Officer, edit tx: Tx, new: NewTarget) -> Created<Target> {
  if (new.seconds is none) == (new.working_days is none) {
    fail error.bad_request("A target has exactly one of seconds and working_days.")
  }

  if new.service_id is some(id) { catalog.check_service(edit tx, id) }
  Created(row.required(tx.execute_one<Target>("""
    insert into {access.targets_to_set(officer)}
      (channel, first_day, service_id, seconds, working_days, set_by, set_at)
    values ({new.channel}, {new.from}, {new.service_id}, {new.seconds}, {new.working_days},
      {officer.account_id()}, now())
    returning *
    """)))
}

fn list_targets(_: Viewer, edit tx: Tx, paging: Paging) -> Page<Target> {
  tx.page<Target>(access.targets(), "id", paging.page())
}
