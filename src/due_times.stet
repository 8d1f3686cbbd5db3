// Works out which target each request has, when it's due, and whether it's late.
import sql { Row }
import time { Date }
import ./access
import ./catalog { Channel }
import ./logged { Logged }

// The targets for one channel, and for one service or none. Each overrides those before it.
data Schedule is Row { channel: Channel, service_id: Int?, first_days: List<Date>, ids: List<Int> }

fn schedules() -> sql.Rows<Schedule> {
  """
    select channel, service_id,
      array_agg(first_day order by first_day, id) as first_days,
      array_agg(id order by first_day, id) as ids
    from {access.targets()}
    group by channel, service_id
    """
}

// How many of the requests a statement will read. This changes its speed, and never its answer.
pub type Reading = few | all

// A service has one schedule for a channel, so the limit drops nothing. It makes Postgres look up
// just the schedules that it needs. Without it, Postgres builds them all, once.
fn Reading.hint(self) -> sql.Fragment<Reading> {
  match self {
    :few => "limit 1"
    :all => ""
  }
}

// The schedules that name no service. Unless they're materialized, Postgres builds them again for
// each request in a list where it had expected only one. But that would keep a report to one core.
fn general_schedules(reading: Reading) -> sql.Rows<Schedule> {
  general = schedules().where("service_id is null")
  match reading {
    :few => "with built as materialized (select * from {general} as general) select * from built"
    :all => general
  }
}

data Promise is Row { logged: Logged, day_received: Date, seconds: Int?, working_days: Int? }

// Adds the limit of each request's target. `width_bucket` finds the last of a schedule's days
// that's on or before the day received.
fn with_promises(requests: sql.Rows<Logged>, reading: Reading) -> sql.Rows<Promise> {
  """
    select request.*, target.seconds, target.working_days
    from (
      select *, (received_at at time zone 'Europe/London')::date as day_received
      from {requests} as logged) as request
    left join lateral (
      select * from {schedules()} as schedule
      where schedule.channel = request.channel and schedule.service_id = request.service_id
      {reading.hint()}) as own on true
    left join {general_schedules(reading)} as general on general.channel = request.channel
    left join {access.targets()} on target.id = coalesce(
      own.ids[width_bucket(day_received, own.first_days)],
      general.ids[width_bucket(day_received, general.first_days)])
    """
}

pub data Timed { logged: Logged, seconds: Int?, working_days: Int?, due_at: Moment?, is_late: Bool }
pub Timed is Row

// Adds each request's `due_at` and `is_late`. Working days are counted from the Monday of the week
// received, where a weekend is as good as its Friday, and every five of them take seven days.
pub fn added_to(requests: sql.Rows<Logged>, reading: Reading) -> sql.Rows<Timed> {
  """
    select request.*, due_at, (coalesce(answered_at, now()) > due_at) is true as is_late
    from {with_promises(requests, reading)} as request,
      lateral (select date_part('isodow', request.day_received)::int - 1 as days) as past_monday,
      lateral (
        select request.day_received - past_monday.days as monday,
          least(past_monday.days, 4) + request.working_days as days) as counted,
      lateral (select counted.monday + counted.days / 5 * 7 + counted.days % 5 as day) as last,
      lateral (
        select case
          when request.withdrawn_at is not null then null
          when request.seconds is not null
            then request.received_at + request.seconds * interval '1 second'
          else (last.day + 1)::timestamp at time zone 'Europe/London'
        end as due_at) as due
    """
}
