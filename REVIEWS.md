# Reviews

## 2027-01-07, second review, of 9c8070f
One new bug, and five new gaps for the owner to decide. All were seen on the built program, with
Postgres 15. The code hasn't changed since the first review, so its bug and gaps are still open.

### Bug: small categories shrink the margin for lateness, so it rules out a real gap
README.md calls `margin_per_10000` a 95% margin, and says that it stays "wide for a small group in
which none happened to be late". It tells an officer who gets `no_clear_gap` to look at that width.
It doesn't stay wide where one busy category has few Welsh requests, and others are compared too.

**Input.** The email target is 172,800 seconds. In each of 200 separate periods, one service gets 10
Welsh and 1,000 English emails. Each Welsh one has a 15% chance of being answered after 8 to 12 days,
and each English one 1%. The rest are answered in 1 to 40 hours, and there are no repeats. Ask for
each period's report. Then add ten services, each with 10 Welsh and 15 English emails a period and
the same chances, and ask again.

**Right answer.** The true gap is 1400 in every category. So it should be within the margin of the
gap that's shown in all but about 10 of the 200 reports.

**What it did.**

| | Reports whose margin missed 1400, of 200 |
|-|-|
| The busy service alone | 0 |
| The same requests, with the ten small services | **33** |

All 33 said `no_clear_gap`, and put the most that Welsh speakers could be losing too low. One gave a
gap of 129 and a margin of 832.

**A small case to follow by hand.** The email target is 2 working days from 2026-10-01. Every request
is an email received on 2026-11-02 at 09:00 UTC, and answered a day later. Log 10 Welsh and 1,000
English for one service, and the gap in lateness is 0, with a margin of 1634. Now log 10 of each
language for each of ten more services. The margin falls to **510**, though the first service still
has 83% of the weight, and nothing more is known about it. If it answered 1 Welsh email in 10 late,
the true gap would be 835, and its ten would all be on time in 35% of periods.

### Gaps for the owner to decide
None is counted as a bug, since an owner could fairly accept each. The first does fall short of
README.md's "95%".
1. **With ten Welsh requests, the verdict on waits can name the wrong language.** Each of 200 periods
   had 100 English requests that waited 12 to 48 hours, and 10 Welsh ones that waited 4 to 20. But
   1 Welsh request in 10 got an English reply first, and waited 30 days for Welsh. So Welsh speakers
   wait 3.4 days on average, and English speakers 1.25. Yet **74** reports said
   `english_speakers_wait_longer`, and 4 said Welsh. In the bug's periods above, the margin for waits
   also missed the true gap in 33 of 200, with or without the small services. A margin can't see long
   waits that a sample missed, so the choice is a higher `min_requests`, or a warning beside "95%".
2. **A change of target can make a gap in lateness.** Everyone waited exactly 3 days, in one category.
   October had a target of 10 working days, with 10 Welsh and 90 English requests. November had one
   of 2, with 40 and 60. Each month's gap was 0, but the two together gave 4000 and
   `welsh_late_more_often`. Requests under different targets are compared as like with like.
3. **The verdict can rest on a sliver of the log.** One department had 9 Welsh requests for each of
   ten services, and answered none, while answering 200 English ones in a day. Another answered 10
   Welsh ones in an hour, and 10 English ones in a day. The verdict was `english_speakers_wait_longer`,
   on 20 of the 310 requests, and the first department's contribution was 0. The counts and raw gaps
   show the trouble, but `finding` gives no sign of it.
4. **Restoring a backup brings revoked tokens back.** A clerk's token got 401 once it was revoked, and
   200 after an earlier `pg_dump` was restored. `GET /accounts` is the same whether or not an account
   has a token, so the admin can't see whose to end again. README.md doesn't mention backups.
5. **A case number can never be used again.** A new request in January, with another channel and
   language, got 409 `already_logged` because November had its reference. That's just what a true
   duplicate gets. So if a department's numbers restart each year, an import that takes 409 for
   "done" would drop the new requests.

### Tried, with nothing found
- Upgrading a database of e67a620, the first build, by starting three new copies at once while the old
  one took writes. The report was unchanged, and a retry under an old key wasn't logged twice.
- A dump and a restore, after which the report was the same and the database still guarded the clocks.
  Changing `ADMIN_TOKEN` shut out the old one.
- 4,000 keyed writes, retried while the database's connections were cut 24 times. And 22,000 writes
  by eight clerks to a new database, up to 64 at a time, beside reports. None was lost or doubled.
- One `Idempotency-Key` with another clerk, body or path, after a refusal, and after a token had ended.
- Times with fractions finer than Postgres keeps, a leap second, unknown and doubled JSON fields,
  badly escaped queries, and dates in the years 1 and 9999.
- 500,000 requests, with stale statistics, a backfilled period and each query repeated. The slowest
  report took 3.9 s, and one with 44,000 categories 3 s. Four whole reports at once didn't slow the
  clerks. Sixteen held them up to 8 s, and of 32, six got 504, but no write failed.

## 2027-01-07, of 1a13bf2
One bug, and seven gaps for the owner to decide. All were seen on the built program, with Postgres 15.

### Bug: repeat requests make the report find gaps in a fair council
Rule 16 in NOTES.md says that where both languages are equally likely to be late, about 1 report in
20 at most finds a gap. README.md calls both margins 95%. Neither holds once residents who hear
nothing ask again, as the ticket for `answered_with` says that they often do.

**Input.** One service by email, with a target of 172,800 seconds. Each of 200 separate periods has
60 Welsh and 140 English matters. In both languages alike, a matter has a 15% chance of being
answered after 8 to 12 days, and is otherwise answered in 1 to 40 hours. A slow one is asked again
after 2.5 days, and half of them after 5 days too. Each repeat is logged, and settled by
`answered_with`. Then `GET /report` for each period.

**Right answer.** About 10 of the 200 reports at most find a gap, since there's none.

**What it did.**

| Reports that found a gap, of 200 | In lateness | In waits |
|-|-|-|
| Without the repeats | 5 | 4 |
| The same matters and waits, with the repeats | **30** (18 Welsh, 12 English) | **26** (13 each way) |

**A small case to follow by hand.** The email target is 2 working days from 2026-10-01, and times are
09:00 UTC in November 2026. Log 20 Welsh and 20 English emails, received on the 2nd. Answer three
Welsh ones on the 20th, and the rest on the 3rd. Both verdicts are `no_clear_gap`. Now log two
repeats of each of those three, on the 9th and the 12th, and settle each with its first. There are
still just three late answers, but the verdicts become `welsh_late_more_often` (gap 3462, margin
2781) and `welsh_speakers_wait_longer` (gap 338954, margin 236024).

The ticket says that a repeat still counts in the report, so the counts and gaps are right. It's the
margins and verdicts that are surer than promised.

### Gaps for the owner to decide
README.md or NOTES.md gives the rule behind each, so none is counted as a bug.
1. **Settling leaves no trace.** An overdue request that was settled with another's prompt answer
   became on time, with a reply that looks hand-logged. After that other request was withdrawn as a
   mistake, the copy stayed, and no route shows which requests have one.
2. **A tie can leave a repeat waiting.** An English request had an English reply, and then a bilingual
   one dated the same. Settling a Welsh repeat with it gave 201, and left it waiting and late. This
   is NOTES.md's open question.
3. **One mistyped year swamps the waits.** An English request dated 2006 for 2026 was accepted. In a
   category of 46, it turned a Welsh gap of 4 days into an English one of 344, and
   `welsh_speakers_wait_longer` into `no_clear_gap`. Nothing points to the request.
4. **A backdated target rewrites past lateness.** One of 250 working days for a service turned
   `welsh_late_more_often` into `too_few_requests`. A later target for the whole channel didn't
   bring it back, since a service that has had its own target never follows the channel's again.
5. **Bank holidays count as working days.** An email of 2026-12-24 with 2 working days is due by the
   end of the 28th, though both of those days are bank holidays.
6. **The margin for waits can be zero.** With `min_requests=2`, two Welsh letters that waited exactly
   2 days and two English ones that waited exactly 1 gave `welsh_speakers_wait_longer`, with a margin
   of 0. Letters that are logged by the day can easily tie like that.
7. **A lookalike reference is logged twice.** `H-1` was accepted both with and without a byte-order
   mark in front, as a spreadsheet's export can add, and so was `ŵ` in its two Unicode spellings.

### Tried, with nothing found
- 3,000 requests, 9,000 replies, settlings and withdrawals, and 40 targets, sent 32 at a time to two
  copies of the server, which were then killed and restarted. Every clock, `due_at` and `is_late`
  matched a separate model, around clock changes, a leap day and midnights. So did the totals, gaps
  and contributions of five reports.
- 600 writes to the same two requests, 64 at a time; one reference sent 16 times at once; and 500
  keyed settlings that were retried across three kills. None was lost or doubled.
- A stranger, a bad token and another department's clerk on the routes that aren't theirs.
- Odd times, text, ids, cursors and queries, README.md's examples, a database in another time zone,
  and nine direct writes that Postgres should refuse.
- 500,000 requests, under 6 to 5,566 targets. The slowest report took 1.7 s, the slowest list 2.5 s,
  and the slowest write 14 ms.
