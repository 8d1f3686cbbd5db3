// The language officer's report.
import error
import format { Flat }
import json { Json }
import time { Date }
import server/db { Tx }
import server/http
import server/row
import server/verbs { Verbs }
import ./access { Login, Officer }
import ./comparison { Comparison }
import ./gap { Minimum }
import ./lateness { Lateness }
import ./queries
import ./summary { Line, Period }
import ./tallies { Tally }
import ./waits { Waits }

pub fn add_routes(edit router: http.Router<Login>) {
  // The margins read each request that's joined to another, and there may be millions.
  limits = http.Options { cpu: 10s, memory: 1 << 30 }
  router.with(limits, group => group.query("GET /report", show_report))
}

type Day = Date where it.year >= 1, "can't be in the year 0"  // Postgres has no such year.

data Wanted is http.Query { from: Day? = none, to: Day? = none, min_requests: Minimum = 10 }

data Report {
  from: Date?,
  to: Date?,
  as_of: Moment,
  min_requests: Int,
  waits: Flat<Comparison<Waits>>,
  lateness: Comparison<Lateness>,
}

Report is Json { writes_null = true }

fn show_report(officer: Officer, edit tx: Tx, request: http.Request, wanted: Wanted) -> Report {
  // The report is made from the summary and the tallies of the period that was asked for, with the
  // minimum that was asked for, and is only sent if its numbers logged are a plain count's.
  spec asked = Period { from: wanted.from, to: wanted.to }
  claim if succeeds {
    any summary.lines(_, _, days) returned summed {
      any tallies.in_period(_, _, same_days) returned tallied {
        days == asked
          and same_days == asked
          and identical(result, assemble(summed, tallied, asked, wanted.min_requests, result.as_of))
      }
    }
  }

  claim if succeeds {
    any summary.count_logged(_, _, days) returned logged {
      days == asked
        and logged == result.waits.value.requests.logged
        and logged == result.lateness.requests.logged
    }
  }

  queries.check_all_used(request, queries.names_in<Wanted>)
  if wanted.from is some(from) and wanted.to is some(to) and to.is_before(from) {
    fail error.bad_request("The period ends before it begins.")
  }

  // Postgres expects nearly as many promises as requests, and would spend seconds compiling the
  // tallies' statement for that. Compiling doesn't speed up the summary's either.
  _ = tx.one<Text>("select set_config('jit', 'off', true)")

  period = Period { from: wanted.from, to: wanted.to }
  lines = summary.lines(edit tx, officer, period)
  due_and_late = tallies.in_period(edit tx, officer, period)
  as_of = row.required(tx.one<Moment>("select now()"))
  report = assemble(lines, due_and_late, period, wanted.min_requests, as_of)

  // A proof can't see what a statement does, so both are checked against a plain count.
  count = summary.count_logged(edit tx, officer, period)
  if report.waits.value.requests.logged != count or report.lateness.requests.logged != count {
    panic("the report doesn't count each request once")
  }

  report
}

fn assemble(
  lines: [Line],
  due_and_late: [Tally],
  period: Period,
  minimum: Minimum,
  as_of: Moment,
) -> Report {
  claim result.from == period.from and result.to == period.to and result.as_of == as_of
  claim result.min_requests == minimum

  // The waits come from the lines alone, so no target has any say in them.
  claim result.waits.value == waits.assemble(lines, minimum)
  claim result.lateness == lateness.assemble(due_and_late, minimum)

  Report {
    from: period.from,
    to: period.to,
    as_of,
    min_requests: minimum,
    waits: Flat(waits.assemble(lines, minimum)),
    lateness: lateness.assemble(due_and_late, minimum),
  }
}
