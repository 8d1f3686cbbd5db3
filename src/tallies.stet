// Has the database count each category's due and late requests. Waits are added up by another
// statement, in summary.stet, which never reads a target.
import sql { Row }
import server/db { Tx }
import ./access { Officer }
import ./catalog { CategoryName, Channel }
import ./due_times { Timed }
import ./gap { Category, Sample }
import ./joined { Joined }
import ./logged { with_waits }
import ./matters { Measured }
import ./summary { Period }
import ./waiting { Language }

// The due requests of one category that were promised the same time, by whichever target. A
// category's other requests are counted in its first tally, which has no time if nothing is due.
pub data Tally {
  name: CategoryName,
  target_seconds: Int?,
  target_working_days: Int?,
  welsh_due: Size,
  welsh_late: Size,
  welsh_joined: List<Joined>?,
  english_due: Size,
  english_late: Size,
  english_joined: List<Joined>?,
  withdrawn: Size,
  no_target: Size,
  not_yet_due: Size,
}

Tally is Row

// The rate when every request is late.
pub const always_late = 10_000

// A late request scores `always_late`, and any other that's due scores 0.
pub fn scores(due: Size, late: Size, take joined: List<Joined> = []) -> Sample {
  squares = F64(always_late).powi(2) * F64(late) * F64(due - late) / F64(due)
  variance = if due < 2 { 0.0 } else { squares / F64(due - 1) }
  Sample { requests: due, total: always_late * late, variance, joined }
}

pub fn Tally.category(self) -> Category {
  claim result.department_id == @name.department_id and result.withdrawn == @withdrawn
  claim result.welsh.requests == @welsh_due and result.welsh.total == 10_000 * @welsh_late
  claim result.english.requests == @english_due and result.english.total == 10_000 * @english_late

  Category {
    department_id: @name.department_id,
    welsh: scores(@welsh_due, @welsh_late, @welsh_joined else []),
    english: scores(@english_due, @english_late, @english_joined else []),
    withdrawn: @withdrawn,
  }
}

// Returns the tallies of each category that has any requests in the period. Those in seconds come
// first, and shorter before longer.
pub fn in_period(edit tx: Tx, officer: Officer, period: Period) -> List<Tally> {
  requests = due_times.added_to(with_waits(summary.received_in(officer, period)), :all)
  tx.all<Tally>("""
    select department_id, department, service, totals.*, welsh_joined, english_joined
    from {add_up(place_in_tallies(count_alike(requests)))} as totals
    left join {matters.gather_joined(officer, measured(requests))} as repeats
      on (repeats.service_id, repeats.channel) = (totals.service_id, totals.channel)
        and (seconds = target_seconds or working_days = target_working_days)
    join {catalog.named_services()} as named on named.service_id = totals.service_id
    order by department_id, totals.service_id, totals.channel, target_seconds, target_working_days
    """)
}

// ## The steps of that statement

// How many requests are alike in all that a tally asks of them. `is_due` is null for those with no
// due time, because they're withdrawn or have no target.
data Alike is Row {
  service_id: Int,
  channel: Channel,
  seconds: Int?,
  working_days: Int?,
  language: Language,
  is_withdrawn: Bool,
  is_due: Bool?,
  size: Int,
  late: Int,
}

// This is the only step that reads every request, so the others have few rows to work on.
fn count_alike(requests: sql.Rows<Timed>) -> sql.Rows<Alike> {
  """
    select service_id, channel, seconds, working_days, language,
      withdrawn_at is not null as is_withdrawn, due_at < now() as is_due,
      count(*) as size, count(*) filter (where is_late) as late
    from {requests} as request
    group by service_id, channel, seconds, working_days, language, is_withdrawn, is_due
    """
}

data Placed is Row { alike: Alike, target_seconds: Int?, target_working_days: Int? }

// Says which of its category's tallies each count goes in. Due requests go by their own promise.
// The rest have to be counted too, but mustn't make a row of their own in the report. So they're
// parked in the category's first tally: `first_value` gives them its promise, which is null if
// nothing in the category is due.
fn place_in_tallies(counts: sql.Rows<Alike>) -> sql.Rows<Placed> {
  """
    select *,
      case when is_due then seconds
        else first_value(case when is_due then seconds end) over due_first
      end as target_seconds,
      case when is_due then working_days
        else first_value(case when is_due then working_days end) over due_first
      end as target_working_days
    from {counts} as alike
    window due_first as (
      partition by service_id, channel order by is_due is not true, seconds, working_days)
    """
}

data Totals is Row {
  service_id: Int,
  channel: Channel,
  target_seconds: Int?,
  target_working_days: Int?,
  welsh_due: Int,
  welsh_late: Int,
  english_due: Int,
  english_late: Int,
  withdrawn: Int,
  no_target: Int,
  not_yet_due: Int,
}

fn add_up(counts: sql.Rows<Placed>) -> sql.Rows<Totals> {
  """
    select service_id, channel, target_seconds, target_working_days,
      coalesce(sum(size) filter (where is_due and language = 'welsh'), 0)::bigint as welsh_due,
      coalesce(sum(late) filter (where is_due and language = 'welsh'), 0)::bigint as welsh_late,
      coalesce(sum(size) filter (where is_due and language = 'english'), 0)::bigint as english_due,
      coalesce(sum(late) filter (where is_due and language = 'english'), 0)::bigint as english_late,
      coalesce(sum(size) filter (where is_withdrawn), 0)::bigint as withdrawn,
      coalesce(sum(size) filter (where is_due is null and not is_withdrawn), 0)::bigint as no_target,
      coalesce(sum(size) filter (where not is_due), 0)::bigint as not_yet_due
    from {counts} as placed
    group by service_id, channel, target_seconds, target_working_days
    """
}

// The due requests, each with its score.
fn measured(requests: sql.Rows<Timed>) -> sql.Rows<Measured> {
  """
    select *, is_late::int * {always_late} as value
    from {requests} as request
    where due_at < now()
    """
}
