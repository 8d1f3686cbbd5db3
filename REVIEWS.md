# Reviews

## 2027-01-07, of 1a13bf2
One bug, and seven gaps for the owner to decide. All were seen on the built program, with Postgres 15.

### Bug: repeat requests make the report find gaps in a fair council
Rule 16 in NOTES.md says that where both languages are equally likely to be late, about 1 report in
20 at most finds a gap. README.md calls both margins 95%. Neither holds once residents who hear
nothing ask again, as the ticket for `answered_with` says that they often do.

**Input.** One service by email, with a target of 172,800 seconds. Each of 200 separate periods has
60 Welsh and 140 English matters. In both languages alike, a matter has a 15% chance of being
answered after 8 to 12 days, and is otherwise answered in 1 to 40 hours. A slow one is asked again
after 2.5 days, and half of them after 5 days too. Each repeat is logged, and settled by
`answered_with`. Then `GET /report` for each period.

**Right answer.** About 10 of the 200 reports at most find a gap, since there's none.

**What it did.**

| Reports that found a gap, of 200 | In lateness | In waits |
|-|-|-|
| Without the repeats | 5 | 4 |
| The same matters and waits, with the repeats | **30** (18 Welsh, 12 English) | **26** (13 each way) |

**A small case to follow by hand.** The email target is 2 working days from 2026-10-01, and times are
09:00 UTC in November 2026. Log 20 Welsh and 20 English emails, received on the 2nd. Answer three
Welsh ones on the 20th, and the rest on the 3rd. Both verdicts are `no_clear_gap`. Now log two
repeats of each of those three, on the 9th and the 12th, and settle each with its first. There are
still just three late answers, but the verdicts become `welsh_late_more_often` (gap 3462, margin
2781) and `welsh_speakers_wait_longer` (gap 338954, margin 236024).

The ticket says that a repeat still counts in the report, so the counts and gaps are right. It's the
margins and verdicts that are surer than promised.

### Gaps for the owner to decide
README.md or NOTES.md gives the rule behind each, so none is counted as a bug.
1. **Settling leaves no trace.** An overdue request that was settled with another's prompt answer
   became on time, with a reply that looks hand-logged. After that other request was withdrawn as a
   mistake, the copy stayed, and no route shows which requests have one.
2. **A tie can leave a repeat waiting.** An English request had an English reply, and then a bilingual
   one dated the same. Settling a Welsh repeat with it gave 201, and left it waiting and late. This
   is NOTES.md's open question.
3. **One mistyped year swamps the waits.** An English request dated 2006 for 2026 was accepted. In a
   category of 46, it turned a Welsh gap of 4 days into an English one of 344, and
   `welsh_speakers_wait_longer` into `no_clear_gap`. Nothing points to the request.
4. **A backdated target rewrites past lateness.** One of 250 working days for a service turned
   `welsh_late_more_often` into `too_few_requests`. A later target for the whole channel didn't
   bring it back, since a service that has had its own target never follows the channel's again.
5. **Bank holidays count as working days.** An email of 2026-12-24 with 2 working days is due by the
   end of the 28th, though both of those days are bank holidays.
6. **The margin for waits can be zero.** With `min_requests=2`, two Welsh letters that waited exactly
   2 days and two English ones that waited exactly 1 gave `welsh_speakers_wait_longer`, with a margin
   of 0. Letters that are logged by the day can easily tie like that.
7. **A lookalike reference is logged twice.** `H-1` was accepted both with and without a byte-order
   mark in front, as a spreadsheet's export can add, and so was `ŵ` in its two Unicode spellings.

### Tried, with nothing found
- 3,000 requests, 9,000 replies, settlings and withdrawals, and 40 targets, sent 32 at a time to two
  copies of the server, which were then killed and restarted. Every clock, `due_at` and `is_late`
  matched a separate model, around clock changes, a leap day and midnights. So did the totals, gaps
  and contributions of five reports.
- 600 writes to the same two requests, 64 at a time; one reference sent 16 times at once; and 500
  keyed settlings that were retried across three kills. None was lost or doubled.
- A stranger, a bad token and another department's clerk on the routes that aren't theirs.
- Odd times, text, ids, cursors and queries, README.md's examples, a database in another time zone,
  and nine direct writes that Postgres should refuse.
- 500,000 requests, under 6 to 5,566 targets. The slowest report took 1.7 s, the slowest list 2.5 s,
  and the slowest write 14 ms.
