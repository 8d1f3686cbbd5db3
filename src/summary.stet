// Has the database add up the log, so that a report reads one row for each category.
import sql { Row }
import time { Date }
import server/db { Tx }
import server/row
import ./access { Officer, Requests }
import ./catalog { CategoryName }
import ./gap { Category, Sample, Total }
import ./joined { Joined }
import ./logged { Logged, with_waits }
import ./matters { Measured }

// The days on which the requests were received, in UK time. Both ends are included.
pub data Period { from: Date?, to: Date? }

pub data Line {
  name: CategoryName,
  welsh_requests: Size,
  welsh_waiting: Size,
  welsh_seconds: Total,
  welsh_variance: F64,
  welsh_joined: List<Joined>?,
  english_requests: Size,
  english_waiting: Size,
  english_seconds: Total,
  english_variance: F64,
  english_joined: List<Joined>?,
  withdrawn: Size,
}

Line is Row

spec fn holds(sample: Sample, requests: Int, seconds: Int, variance: F64) -> Bool {
  sample.requests == requests and sample.total == seconds and identical(sample.variance, variance)
}

pub fn Line.category(self) -> Category {
  claim result.department_id == @name.department_id and result.withdrawn == @withdrawn
  claim holds(result.welsh, @welsh_requests, @welsh_seconds, @welsh_variance)
  claim holds(result.english, @english_requests, @english_seconds, @english_variance)

  Category {
    department_id: @name.department_id,
    welsh: Sample {
      requests: @welsh_requests,
      total: @welsh_seconds,
      variance: @welsh_variance,
      joined: @welsh_joined else [],
    },
    english: Sample {
      requests: @english_requests,
      total: @english_seconds,
      variance: @english_variance,
      joined: @english_joined else [],
    },
    withdrawn: @withdrawn,
  }
}

pub fn received_in(officer: Officer, period: Period) -> sql.Rows<Requests> {
  var rows = access.requests_to_report(officer)
  if period.from is some(day) {
    rows = rows.where("received_at >= {day}::date::timestamp at time zone 'Europe/London'")
  }

  if period.to is some(day) {
    rows = rows.where("received_at < ({day}::date + 1)::timestamp at time zone 'Europe/London'")
  }

  rows
}

pub fn count_logged(edit tx: Tx, officer: Officer, period: Period) -> Int {
  row.required(tx.one<Int>("select count(*) from {received_in(officer, period)}"))
}

// Returns a line for each category that has any requests in the period.
pub fn lines(edit tx: Tx, officer: Officer, period: Period) -> List<Line> {
  requests = with_waits(received_in(officer, period))
  tx.all<Line>("""
    select *
    from (
      select service_id, channel,
        count(*) filter (where is_welsh) as welsh_requests,
        count(*) filter (where is_welsh and answered_at is null) as welsh_waiting,
        coalesce(sum(wait_seconds) filter (where is_welsh), 0)::bigint as welsh_seconds,
        coalesce(var_samp(wait_seconds::float8) filter (where is_welsh), 0) as welsh_variance,
        count(*) filter (where is_english) as english_requests,
        count(*) filter (where is_english and answered_at is null) as english_waiting,
        coalesce(sum(wait_seconds) filter (where is_english), 0)::bigint as english_seconds,
        coalesce(var_samp(wait_seconds::float8) filter (where is_english), 0) as english_variance,
        count(withdrawn_at) as withdrawn
      from (
        select *,
          withdrawn_at is null and language = 'welsh' as is_welsh,
          withdrawn_at is null and language = 'english' as is_english
        from {requests}) as logged
      group by service_id, channel) as totals
    left join {matters.gather_joined(officer, measured(requests))} as repeats
      using (service_id, channel)
    join {catalog.named_services()} as named using (service_id)
    order by department_id, service_id, channel
    """)
}

// The requests that weren't withdrawn, each with its wait. Promises have no say in waits.
fn measured(requests: sql.Rows<Logged>) -> sql.Rows<Measured> {
  """
    select *, wait_seconds as value, null::int as seconds, null::int as working_days
    from {requests} as request
    where withdrawn_at is null
    """
}
