# Notes

## Open questions about the spec
- **Does a request that's still waiting count?** Here it does, with its wait so far. Leaving it out
  would hide a Welsh request that was only ever answered in English. The cost is that a report on a
  past period keeps changing until all of its requests have been answered.
- **Does a bilingual reply stop the clock?** Here it does, since it has the language asked for.
- **How many requests are "enough"?** Here it's 10 in each language, and a report may ask for another
  number, from 2 up.
- **Which mix are both languages reweighted to?** Here it's that of all the compared requests, in both
  languages together.
- **Is a wait counted in working hours?** Here it isn't. Nights, weekends and holidays count.

## Rules that must always hold
1. A reply in the wrong language never stops my waiting clock. The earliest reply in my language does.
2. The adjusted gap weighs each category the same for Welsh as for English, so asking for different
   things can neither make a gap nor turn one around.
3. A category with too few requests in either language has no say in the adjusted gap.
4. Compared and excluded requests add up exactly to the number logged.
5. The departments' contributions add up exactly to the adjusted gap.
6. No request is counted twice, and nothing that's been logged is rewritten or quietly dropped.
7. A department sees and answers only its own requests, and only a language officer sees the report.
