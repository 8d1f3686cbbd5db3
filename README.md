# Service in Both Languages

This service tells a Welsh council whether people who ask in Welsh wait as long for a reply as those
who ask in English. Each department's clerks log the requests that they get and the replies that they
send, and the council's language officer reads a report on them.

Plain averages can mislead, because the two groups ask for different things. If Welsh speakers mostly
phone and English speakers mostly write, Welsh can look quicker even though it's slower by both. So
the report compares like with like, and gives the *adjusted gap*: the difference that there would be
if both groups asked for the same mix of things. It also says whether that gap is more than chance,
and which departments add most to it.

It's an HTTP service that speaks JSON, and it keeps its data in Postgres.

## A first report
You need Stet, Postgres 14 or later, and curl 7.82 or later. Run these commands in one shell. They
build the service and start it on a new database, where it makes its own tables:

    stet release
    createdb --encoding UTF8 --template template0 languages
    export DATABASE_URL=postgres://localhost/languages ADMIN_TOKEN=$(openssl rand -hex 16)
    out/main 2> server.log &
    curl -s --retry 10 --retry-connrefused 127.0.0.1:8080/healthz

`ADMIN_TOKEN` signs in the admin, who is the first language officer. They set up a department, a
service that it offers, and a clerk:

    officer() { curl -s -H "Authorization: Bearer $ADMIN_TOKEN" "127.0.0.1:8080$@"; }
    officer /departments --json '{"name": "Tai / Housing"}'
    officer /services --json '{"department_id": 1, "name": "Repairs"}'
    officer /accounts --json '{"name": "Nia", "role": "clerk", "department_id": 1}'
    CLERK_TOKEN=$(officer /accounts/2/token -X POST | cut -d '"' -f 4)

The clerk logs an email in Welsh. A reply in English leaves its waiting clock running, and one in
Welsh stops it at a day:

    clerk() { curl -s -H "Authorization: Bearer $CLERK_TOKEN" "127.0.0.1:8080$@"; }
    clerk /requests --json '{"reference": "H-1", "service_id": 1, "channel": "email",
      "language": "welsh", "received_at": "2026-11-02T09:00:00Z"}'
    clerk /requests/1/replies --json '{"language": "english", "sent_at": "2026-11-02T10:00:00Z"}'
    clerk /requests/1/replies --json '{"language": "welsh", "sent_at": "2026-11-03T09:00:00Z"}'

A comparison needs ten requests in each language, so the clerk logs 80 more. Welsh speakers mostly
phone, which is quick, and English speakers mostly write. Either way, Welsh takes a day longer.

    id=1
    log() {  # how many, their language, their channel, and the day in November of their replies
      for _ in $(seq $1); do
        id=$((id + 1))
        clerk /requests --json '{"reference": "H-'$id'", "service_id": 1, "channel": "'$3'",
          "language": "'$2'", "received_at": "2026-11-02T12:00:00Z"}'
        clerk /requests/$id/replies --json '{"language": "'$2'",
          "sent_at": "2026-11-'$4'T'$((10 + id % 5))':00:00Z"}'
      done > /dev/null
    }
    log 30 welsh phone 04; log 10 english phone 03
    log 10 welsh letter 10; log 30 english letter 09
    officer '/report?from=2026-11-01&to=2026-11-30'

The report has these figures, among others:

    "requests": {"logged": 81, "compared": 80, "excluded": {"total": 1, "too_few_in_category": 1, "withdrawn": 0}},
    "raw": {"welsh_seconds": 297132, "english_seconds": 475200, "gap_seconds": -178068},
    "adjusted": {"welsh_seconds": 432000, "english_seconds": 345600, "gap_seconds": 86400},
    "finding": {"verdict": "welsh_speakers_wait_longer", "margin_seconds": 2806},

A positive gap means that Welsh speakers wait longer. So the `raw` gap, between the plain averages,
says that they're served two days sooner. The `adjusted` gap compares calls with calls and letters
with letters, and shows that they really wait 86,400 seconds longer, which is a day. That's far more
than the margin of about 47 minutes, so the verdict is that it isn't chance. The one email is
excluded, since there's nothing to compare it with.

## Reading the report
`GET /report` covers the requests received on the days `from` and `to` and between them, in UK time,
or all of them if you give neither. Waits are in seconds. A *category* is one service by one channel.
It's *compared* if it has `min_requests` in each language, which is 10 unless you ask for another
number. Its *weight* is then its number of requests in both.

| Field | What it says |
|-|-|
| `requests` | How many were `logged`, `compared` and `excluded`, and why |
| `raw` | Each language's plain mean, and the gap, over all requests that weren't withdrawn |
| `adjusted` | The same, from the compared categories' means, under the one set of weights |
| `finding` | The adjusted gap's 95% margin, and a `verdict`: `welsh_speakers_wait_longer`, `english_speakers_wait_longer`, `no_clear_gap` or `too_few_requests` |
| `departments` | Each one's `contribution_seconds` to the adjusted gap, and its own counts and gaps. The one that widens the gap most is first |
| `categories` | Each one's weight, and each language's requests, mean and number `still_waiting` |

A gap is null if there's nothing to compare. A request that's still waiting counts with its wait up
to `as_of`, so a past period's report keeps changing until all of its requests have been answered.

### How far to trust the 95%
The true gap should be within the margin of the adjusted gap in about 19 reports of 20, and a verdict
names a language only if the gap is past the margin. `no_clear_gap` doesn't show that waits are equal,
so look at how wide the margin is. The 95% has these limits.

**The 95% doesn't hold for long waits that a small group has, but that didn't occur in the period.**
A margin can't see those, so with few requests the verdict can name the wrong language. Say that
English requests wait 12 to 48 hours, and Welsh ones 4 to 20, but 1 Welsh request in 10 waits 30 days.
With 10 Welsh requests, about 1 report in 3 has no such wait, and says `english_speakers_wait_longer`.
So before you take a verdict to councillors, look in `categories` at how many requests each language
has where the weight is. If that's only a few tens, ask again over a longer period and with a higher
`min_requests`, such as 50, and read the smaller group's slowest requests in `GET /requests`. It takes
30 requests to be 95% sure of seeing a wait that 1 in 10 has, and 300 for one that 1 in 100 has.

**Repeats that weren't joined count as separate evidence,** and make a verdict less sure than 95%. So
clerks should settle each repeat as "Repeat requests" says below.

**Each repeat counts in the gaps, even when it's joined.** So a language whose speakers ask again more
often can show a gap, though its matters are no slower. The margins allow for chance, and not for such
a habit.

**In lateness, a gap that rests on only ten or so requests is less sure in size.** The true gap can
then be outside the margin in up to 1 report in 10, though `no_clear_gap` rules it out in only about
1 in 20.

**A verdict is only about the requests that were compared.** If `requests` shows that most were
excluded, look at each department's raw gap too.

### Lateness
A few forgotten requests can swamp the mean waits. So `lateness` compares how often each language is
answered later than its target (see "Targets"), and counts a late request once, however late. It
judges only *due* requests, whose `due_at` is before `as_of`. Others are left out even if they've been
answered, since counting only the quick ones would flatter a recent period.

A rate is late requests per 10,000 due, and a positive gap means that Welsh is late more often. A
request is compared only with those of its category that were promised the same time: the same
`seconds`, or the same `working_days`, by whichever target. So a category has a *row* for each promise
that has requests due. A row is compared if it has `min_requests` due in each language, and its weight
is its due requests in both.

| Field | What it says |
|-|-|
| `requests` | As above. An excluded request counts under the first that fits of `withdrawn`, `no_target`, `not_yet_due` and `too_few_in_category` |
| `raw`, `adjusted` | `welsh_per_10000`, `english_per_10000` and `gap_per_10000`. `raw` is over all due requests |
| `finding` | The adjusted gap's 95% `margin_per_10000`, with the limits above, and a `verdict`: `welsh_late_more_often`, `english_late_more_often`, `no_clear_gap` or `too_few_requests` |
| `departments` | Each one's `contribution_per_10000`, and its own counts and gaps, ranked as above |
| `categories` | Each row's `target_seconds` or `target_working_days`, with the other null, its weight, and each language's `due`, `late` and `late_per_10000` |

Within a category, rows in seconds come first, and shorter before longer. A category with nothing due
has one row, with both null.

## Targets
A target says how soon a reply is promised. To change one, set another, since none is ever removed:

    officer /targets --json '{"channel": "email", "from": "2026-10-01", "working_days": 2}'
    clerk '/requests?is_late=true&is_waiting=true'

A request's target is one for its channel, and for its service or none, whose `from` is on or before
the UK day it was received. One that names its service is preferred, then the latest `from`, then
the highest id. That goes for requests already logged too. Every request shows:
- `due_at`, which is null if it's withdrawn or has no target. It's `seconds` after `received_at`, or
  for `working_days` of N, the UK midnight that ends the Nth working day after the day received.
- `is_late`, which is true if its clock stopped after `due_at`, or is still running after it.

**Bank holidays count as working days.** The service has no calendar of them, and only skips
Saturdays and Sundays.

## Logging requests
A request's language is `welsh` or `english`, and a reply's may also be `bilingual`. The earliest reply
that's in the request's language, or bilingual, stops its clock. A channel is `phone`, `email`,
`letter`, `web`, `in_person` or `social_media`. A clerk reaches only their own department's requests.
Nothing that's logged can be edited. To mend a mistake, an officer withdraws the request, and the
clerk logs it again.

A `reference` is the department's own case number. Logging it again in that department gets 409
`already_logged`, unless the first was withdrawn. Two Unicode spellings of the same letters are one
reference, for logging and for looking up, but case matters. A new one with a control character, or
one that doesn't show, gets 400.

**A case number can't be used again in a later year,** or for another of the department's services. It
gets the same 409 as a true duplicate, so an import that takes 409 for "done" would drop the new
request. If a department's numbers start again each year, put the year in the reference.

### Repeat requests
A resident who hears nothing often asks again. Say that the one who sent the first email above also
phoned that afternoon, and that the answer to the email settled both:

    clerk /requests --json '{"reference": "H-82", "service_id": 1, "channel": "phone",
      "language": "welsh", "received_at": "2026-11-02T15:00:00Z"}'
    clerk /requests/82/answered_with --json '{"request_id": 1}'

That returns 201 with the repeat, whose `wait_seconds` is now 64800. The reply that stopped request
1's clock is copied to the repeat, and counts there as if it had been logged by hand. If several tie,
it's the one with the lowest id. The repeat keeps its own `received_at` and `due_at`, and still counts
in every count, mean, rate and gap. A later reply to either request, or its withdrawal, leaves the
other's clock alone.

Requests that `answered_with` has joined, directly or through others, are one *matter*, whatever their
categories and languages. Both of the report's margins allow for that.

**An answer in the wrong language for the repeat is copied, but doesn't stop its clock.** So look at
`answered_at` in what comes back.

The other request may be any of the department's, for any service or channel. After the usual
refusals for the body and for the request in the path, the first of these that fits is given:

| If the other request | The refusal is |
|-|-|
| Is unknown, is another department's, or is this one | 400, with `request_id` in `field` |
| Is withdrawn | 409 `withdrawn` |
| Is still waiting | 409 `not_answered` |
| Was answered before this one was received | 400, with `request_id` in `field` |

## Running it for a council
The service listens on `HOST` and `PORT`, which are 127.0.0.1 and 8080 unless you set them. It won't
start without an `ADMIN_TOKEN` of at least 16 bytes. Its database has to be UTF8, and only this service
may write to it, since some of the rules are checked by the routes alone.

Only the admin adds accounts, and issues or ends tokens, so one revocation shuts out someone who
leaves. The admin's own account is the first, and only `ADMIN_TOKEN` signs in as it. Its two token
routes give 409: to replace that token, change the setting and restart.

**Restoring a backup brings back tokens that were revoked or replaced since it was made.**
`GET /accounts` doesn't show who has a token. So keep your own list of those who have left, and after
a restore, end their tokens again and replace the others.

### If you ran an earlier version
The service upgrades its own tables when it starts. These things are left to you:
- If any officer could issue tokens in that version, stop every copy of it. A token that it issued for
  the first account now gets 401, but the other accounts' tokens still work. So replace each one that
  an officer may have issued, and end the token of any account in `GET /accounts` that you don't know.
- If it settled repeats before the margins allowed for matters, those weren't joined, and count as
  separate evidence. Settling one again joins it, and adds another copy of the reply.
- If it logged one reference in two Unicode spellings, both requests stay. Looking up either spelling
  lists both, and the reference is free once both are withdrawn. A reference that it logged with an
  unseen character is found only with that character, and doesn't stop the plain one from being
  logged. Withdraw any that are duplicates.

## Routes
Each call but `GET /healthz` needs a token, in an `Authorization: Bearer` header.

| Route | Who | What it takes |
|-|-|-|
| `POST /departments` | Officer | `name` |
| `POST /services` | Officer | `department_id`, `name` |
| `GET /departments`, `GET /services` | Either | |
| `POST /accounts` | Admin | `name`, `role` (`officer` or `clerk`), and a clerk's `department_id` |
| `GET /accounts` | Officer | |
| `POST` or `DELETE /accounts/:id/token` | Admin | Nothing. Both end the account's last token |
| `POST /targets` | Officer | `channel`, `from` (a day from 2000 on), optionally `service_id`, and either `seconds` (1 to 31,536,000) or `working_days` (1 to 250) |
| `GET /targets` | Either | |
| `POST /requests` | Clerk | `reference`, `service_id`, `channel`, `language`, `received_at` |
| `POST /requests/:id/replies` | Clerk | `language`, `sent_at` |
| `POST /requests/:id/answered_with` | Clerk | `request_id`, the request whose answer settled this one too |
| `GET /requests` | Either | Any of `department_id`, `service_id`, `reference`, `channel`, `language`, `is_waiting`, `is_withdrawn`, `is_late` |
| `GET /requests/:id`, `GET /requests/:id/replies` | Either | |
| `POST /requests/:id/withdrawal` | Officer | `reason` |
| `GET /report` | Officer | Any of `from`, `to` and `min_requests` (2 or more) |
| `GET /healthz` | Anyone | |

Lists take `limit`, from 1 to 200, and `after`, which is the last page's `next`. A body may have up to
65,536 bytes. To retry a write safely, send an `Idempotency-Key` header. Using the same key for a
different write gets 409 `key_reused`.

`GET /report` and `GET /requests` refuse a parameter that they don't take, or whose value is empty,
with 400 and its name in `field`. Names are matched exactly. Only `after` may be empty, which asks
for the first page.

## How the margins are worked out
You don't need this section to use the report. "How far to trust the 95%" gives the margins' limits.

### Waits
The margin is the wider of Welch's t-test's and Student's, since Welch's alone is too sure of a small
group that happened to miss the few long waits. Both weight the categories as the gap does. The code
is in src/chance.stet.

### Lateness
The margin is at least the first whole number past the wider of these two, so it's never zero. Both
weight the rows as the gap does. The code is in src/late_chance.stet.
- The *pooled margin* is 1.96 standard deviations of the gap, if each row's late requests were dealt
  out at random between the languages. Half of the most that moving one of them could change the gap
  is added, as in Yates's correction. This keeps false findings to about 1 report in 20, and fewer in
  small groups.
- The other is half of Price and Bonett's interval, which goes by each language's *own rates*, after
  making up one late request and one on time for each language. Those are spread over the rows by
  weight squared over the language's requests, so most go where a few requests carry much of the
  weight. Its variances are over n - 1. This keeps the margin wide for a small group in which none
  happened to be late.

That interval's middle is a little way from the gap that's shown, so the margin is *stretched* to its
far end. The stretch stops just short of a gap that was clear, so it never changes a verdict.

### Matters
Each compared request *pulls* the gap, by its category's share of the weight over its language's
requests there, times its size. Welsh pulls one way and English the other. The products of the pulls
within each matter are added to the variance behind both margins, so with no joins nothing is added.
The code is in src/overlap.stet. It takes a size in three ways, and uses the one that adds most in all:
- By *distance*, it's how far the request is from its category's mean.
- By *spread*, it's the category's pooled standard deviation.
- *If asked in* each language, it's how far the request is from that language's mean. Each language
  counts by its share of the category's matters. This allows for a small group that happened to miss
  the slow matters.

For lateness, Price and Bonett's made-up requests are as many as a typical matter has, and their
variance grows at least by that factor. So joined requests count as less evidence even if none was late.

## What's proved, and what's only tested
What's proved holds for every input, and `stet prove` checks it. What's tested was tried on examples and
on made-up councils, by `stet test --scripts`.

**These are proved of the waiting clock** (src/waiting.stet):
- A reply in the wrong language leaves the clock as it was. Any other stops it, unless it had stopped
  earlier. The order in which two replies are logged makes no difference.

**These are proved of each report** that `GET /report` returns (src/report.stet, src/comparison.stet
and src/waits.stet):
- It's worked out from the totals that the database returned when asked for your period, and with
  your `min_requests`.
- Each category shows its own counts and means. It has one weight for both languages, which is zero
  unless it has enough requests in each.
- The adjusted means and gap follow from the weights and means that are shown. There's an adjusted
  gap whenever some category has enough requests. The raw gap is the difference of the plain means.
- If one group's mean wait is at least as long in every compared category, the adjusted gap never
  favours it. So if the means are equal in each, that gap is zero, whatever the groups ask for.
- Compared and excluded requests add up to `logged`, and so do the categories' counts.
- Each department that has a category is listed once, with counts and gaps from its own categories.
  They're ranked by how much they widen the gap, and ties go by id.
- The contributions add up exactly to the adjusted gap. Each is within a second of the share that the
  weights and means shown give that department. It never has the opposite sign, and is zero if that
  share is.
- The verdict says that a group waits longer exactly when the adjusted gap is past the margin on that
  group's side. It's `too_few_requests` exactly when there's no adjusted gap.
- The margin is never negative, and comes from the compared categories alone.
- The same rules hold of `lateness`, with rates in place of means and rows in place of categories
  (src/lateness.stet), except that its rows count only due requests, and so needn't add up to `logged`.
  Its margin is at least 1. The counts of due and late requests have no say in the rest of the report.

**The proofs cover only the working out.** They don't cover reading a call, any SQL statement, or
writing the JSON, which includes the names that each measure's fields and verdicts are given. So it
isn't proved that a clock is saved correctly, or that the database's totals are right. Nor is it
proved that a margin is wide enough for its verdict to be trusted. Those are checked or tested, as
below.

**These are checked as the service runs:**
- Postgres refuses a write that stops a clock anywhere but at the earliest reply in the language
  asked for, dates a reply before its request, logs a reference twice in one spelling, or rewrites,
  renumbers or deletes a request, a reply or a target. Whoever owns the tables can turn those checks
  off. Only the routes check a reference's characters and its other spellings, a channel, a target's
  range, that a time is plausible, and that a withdrawn request takes no reply.
- Each report checks its `logged`, and that of `lateness`, against a plain count of the requests. All
  use the same condition for the period, so this doesn't check that.

**These are only tested:**
- SQL measures the waits, picks a period's requests and adds up each category. The tests compare every
  figure of the report's JSON, including the margin, with a plain model (src/model.tests), over several
  services, and over periods that begin and end as the clocks change. They also check the margin against
  printed tables, and on simulated councils with few requests and very uneven waits.
- SQL picks a request's target, works out `due_at` and `is_late`, and counts due and late requests by
  promise. So it's only tested that a late request counts once, that a change of target makes no gap,
  and that no target changes a wait. These are compared with a plain model too (src/late_model.tests).
- About 1 fair report in 20 at most finds a gap in lateness, and real gaps are found. The first is
  worked out exactly for single categories of many sizes, and both are simulated for councils.
- The margin for lateness seldom rules out a real gap, in simulated councils with even and uneven
  categories.
- Joined requests are one matter, and the margins allow for that as the plain model does. Councils are
  simulated with several habits of asking again, and slow/periods.py does that through the built
  program.
- `answered_with` copies the right reply, gives the right refusals and leaves the other request alone,
  as the plain model does. The copy then goes through the proved rule for the clock.
- Each role can do only what it may, and no reply shows a department anything of another's requests.
  The one known exception is that gaps in ids show how many requests and replies the others have logged
  between them.
- A report or a list of requests uses all of its query, or refuses it.
- Only the admin changes accounts and tokens, and no other token signs in as the admin.
- A token stops working when it's revoked or replaced, even for a request that's still arriving.
- Nothing is lost or logged twice by a retry, a crash while a reply is being logged or copied, writes at
  the same time, or an id counter that an import has left behind.
- The service copes with a large county. test/county.py runs the built program on 500,000 requests and
  3,720 targets. A report on those took about 1 s, and on 5 million about 10 s. With two fifths of them
  joined it took twice as long, and 350 MB at the larger size. A list by `is_late` that has to search
  the whole log took about as long as a report.
