# Notes

## Rules that must always hold
1. A reply in the wrong language never stops my waiting clock. The earliest reply in my language does.
2. The report compares like with like. For waits, that's the requests of one category. For lateness,
   it's those of one category that are due and were promised the same time. In both:
   - Each such set weighs the same for Welsh as for English, so asking for different things can
     neither make an adjusted gap nor turn one around.
   - A set with too few requests in either language has no say in the adjusted gap.
   - Compared and excluded requests add up exactly to the number logged.
   - The departments' contributions add up exactly to the adjusted gap.
3. No request is counted twice. No request, reply or target is ever rewritten or quietly dropped.
4. No request is answered before it was received, and a refused call changes nothing.
5. A department sees and answers only its own requests. Only a language officer sees the report, or
   sets a target.
6. Only the holder of `ADMIN_TOKEN` makes an account, issues or ends a token, or signs in as the first
   account. A token that's been revoked or replaced does nothing more. So an officer whose token is
   revoked has no way back in, and the log names who really acted.
7. A report or a list of requests either uses everything that my query asked for, or is refused.
8. A late request counts once, however late. So once all of a period's requests are due, time passing
   never changes its lateness figures.
9. No target changes a wait, or any figure of the report outside `lateness`.
10. The margin for lateness is never zero. Where both languages are equally likely to be late, about
    1 report in 20 at most finds a gap, even with settled repeats or a change of target. Real gaps are
    still found, and small categories don't shrink the margin that a busy one needs.
11. Requests that `answered_with` has joined, directly or through others, are one matter in both
    margins, and joining changes no other figure. Settling my request leaves the other and its replies
    exactly as they were, and nothing that later happens to one moves the other's clock.

## Other rules
These are the ones that neither SPEC.md nor README.md gives.

### Logging
- A request's or a reply's time can't be before 2000, or more than five minutes ahead of the server's
  clock.
- A name or a reference has 1 to 100 characters, with no space at either end. A withdrawal's reason
  has up to 1,000.
- Departments' names, and services' names in one department, are unique whatever their case or their
  Unicode spelling. Neither can be renamed or removed.
- A reference is shown as it was sent. Spellings are the same if their NFC is, and its characters are
  counted in that form.
- The characters that a new reference can't have are Unicode's control, format and default ignorable
  ones, its line and paragraph separators, and the blank in Braille. A space inside it shows, so any
  kind is allowed, and each kind is a different character.
- A withdrawal is final. The request then takes no replies and has no wait, and it's counted as logged
  and excluded. A reply that was logged or copied by mistake is mended by withdrawing its request.
- If an import or a restore leaves a table's id counter behind, a write whose id is taken gets 500,
  and never 409. Nothing is saved, and the log names the key.

### Repeats
- Another department's request counts as unknown in `answered_with`, whatever state it's in.
- Every `answered_with` that gets 201 joins the two requests, even if the clock is left running. An
  answer in the wrong language is copied even if a bilingual reply with a higher id ties with it.
- A join is never undone, and no route shows it, or where a copied reply came from. Requests stay one
  matter even if the one that joined them is withdrawn, or is outside the report's period.

### Targets
- In a new target, a null is the same as a field that's left out. Setting the same target twice makes
  two, and the second overrides the first.
- A past period's lateness changes with a target that starts in the past, even for answered requests,
  and with a reply or a withdrawal that's logged afterward.
- A request whose reply is dated after `due_at` is late at once, even if a clock that's ahead has put
  both times in the future. The report leaves it out until it's due.
- `is_late=false` lists every request that isn't late, including those that are withdrawn or have no
  target.

### The report
- A wait is elapsed time, nights, weekends and holidays included.
- A wait is rounded down to a second, and each category's mean to the nearest one before it's
  weighted. The adjusted gap is rounded by itself, so it can be a second off the difference of the
  two adjusted means.
- The margin for waits is rounded up to a second, and is zero if waits never vary. Under 4 degrees of
  freedom, those are rounded down to a whole number, which widens it.
- If the adjusted gap is zero, the department where Welsh speakers lose most is first.
- A department with no requests in the period isn't listed. `lateness` lists all the others, even
  those with nothing due.

### Refusals
- A request gets 401 if its token ends while it's still arriving. One whose transaction has already
  begun may finish, and counts as made before the token ended.
- A caller who'd get 401 or 403 gets that before their query is looked at. If several parameters are
  wrong, any one is named. Routes other than the report and the list of requests ignore a parameter
  that they don't take.
- An officer gets 403 for adding an account, or for issuing or ending a token, even if the account
  is their own or doesn't exist. The exception is a retry, within a day and under the same
  `Idempotency-Key`, of one that an older build carried out. That gets 409, and changes nothing.
