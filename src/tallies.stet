// Has the database count each category's due and late requests. Waits are added up by another
// statement, in summary.stet, which never reads a target.
import sql { Row }
import server/db { Tx }
import ./access { Officer }
import ./catalog { Channel }
import ./due_times
import ./gap { Category, Joined, Sample }
import ./logged { with_waits }
import ./matters
import ./summary { Period }

// The due requests of one category that were promised the same time, by whichever target. A
// category's other requests are counted in its first tally, which has no time if nothing is due.
pub data Tally {
  department_id: Int,
  department: Text,
  service_id: Int,
  service: Text,
  channel: Channel,
  target_seconds: Int?,
  target_working_days: Int?,
  welsh_due: Size,
  welsh_late: Size,
  english_due: Size,
  english_late: Size,
  withdrawn: Size,
  no_target: Size,
  not_yet_due: Size,
  // The matter and the score of each due request that's joined to another.
  welsh_matters: List<Int>,
  welsh_scores: List<Int>,
  english_matters: List<Int>,
  english_scores: List<Int>,
}

Tally is Row

// The rate when every request is late.
pub const always_late = 10_000

// A late request scores `always_late`, and any other that's due scores 0.
pub fn scores(due: Size, late: Size, take joined: List<Joined> = []) -> Sample {
  squares = F64(always_late).powi(2) * F64(late) * F64(due - late) / F64(due)
  variance = if due < 2 { 0.0 } else { squares / F64(due - 1) }
  Sample { requests: due, total: always_late * late, variance, joined }
}

pub fn Tally.category(self) -> Category {
  claim result.department_id == @department_id and result.withdrawn == @withdrawn
  claim result.welsh.requests == @welsh_due and result.welsh.total == 10_000 * @welsh_late
  claim result.english.requests == @english_due and result.english.total == 10_000 * @english_late

  Category {
    department_id: @department_id,
    welsh: scores(@welsh_due, @welsh_late, matters.paired(@welsh_matters, @welsh_scores)),
    english: scores(@english_due, @english_late, matters.paired(@english_matters, @english_scores)),
    withdrawn: @withdrawn,
  }
}

// Returns the tallies of each category that has any requests in the period. Those in seconds come
// first, and shorter before longer.
pub fn in_period(edit tx: Tx, officer: Officer, period: Period) -> List<Tally> {
  // Postgres expects nearly as many promises as requests, and would spend seconds compiling for
  // that.
  _ = tx.one<Text>("select set_config('jit', 'off', true)")

  requests = with_waits(summary.received_in(officer, period))
  tx.all<Tally>("""
    select department.id as department_id, department.name as department,
      service.name as service, totals.*,
      coalesce(welsh_matters, array[]::bigint[]) as welsh_matters,
      coalesce(welsh_scores, array[]::bigint[]) as welsh_scores,
      coalesce(english_matters, array[]::bigint[]) as english_matters,
      coalesce(english_scores, array[]::bigint[]) as english_scores
    from (
      select service_id, channel, target_seconds, target_working_days,
        coalesce(sum(size) filter (where is_due and language = 'welsh'), 0)::bigint as welsh_due,
        coalesce(sum(late) filter (where is_due and language = 'welsh'), 0)::bigint as welsh_late,
        coalesce(sum(size) filter (where is_due and language = 'english'), 0)::bigint as english_due,
        coalesce(sum(late) filter (where is_due and language = 'english'), 0)::bigint as english_late,
        coalesce(sum(size) filter (where is_withdrawn), 0)::bigint as withdrawn,
        coalesce(sum(size) filter (where is_due is null and not is_withdrawn), 0)::bigint as no_target,
        coalesce(sum(size) filter (where not is_due), 0)::bigint as not_yet_due
      from (
        select *,
          case when is_due then seconds
            else first_value(case when is_due then seconds end) over category
          end as target_seconds,
          case when is_due then working_days
            else first_value(case when is_due then working_days end) over category
          end as target_working_days
        from (
          select service_id, channel, seconds, working_days, language,
            withdrawn_at is not null as is_withdrawn, due_at < now() as is_due,
            count(*) as size, count(*) filter (where is_late) as late
          from {due_times.added_to(requests, :all)} as request
          group by service_id, channel, seconds, working_days, language, is_withdrawn, is_due) as alike
        window category as (
          partition by service_id, channel order by is_due is not true, seconds, working_days)) as placed
      group by service_id, channel, target_seconds, target_working_days) as totals
    left join (
      select service_id, channel, seconds, working_days,
        array_agg(matter_id) filter (where language = 'welsh') as welsh_matters,
        array_agg(score) filter (where language = 'welsh') as welsh_scores,
        array_agg(matter_id) filter (where language = 'english') as english_matters,
        array_agg(score) filter (where language = 'english') as english_scores
      from (
        select *, is_late::int * {always_late} as score
        from {due_times.added_to(requests, :all)} as request) as request
      join {access.joins_to_report(officer)} on joined.request_id = request.id
      where due_at < now()
      group by service_id, channel, seconds, working_days) as repeats
      on (repeats.service_id, repeats.channel) = (totals.service_id, totals.channel)
        and (seconds = target_seconds or working_days = target_working_days)
    join {access.services()} on service.id = totals.service_id
    join {access.departments()} on department.id = service.department_id
    order by department.id, service.id, totals.channel, target_seconds, target_working_days
    """)
}
