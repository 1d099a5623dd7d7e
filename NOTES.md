# Notes

## Open questions
SPEC.md is a short brief, so these were decided without the owner.

1. **How long does a calibration take?** The brief gives no lengths, so an observation, an exposure
   and a change are each one instant, and a session has no capacity. A session may therefore hold
   more than fits in it. Its jobs come most urgent first, and what's left is on the next list.
2. **May an ordinary calibration use twilight when nothing else is left?** It's never planned there.
   Its observation is listed as at risk, and the operator decides. If it's taken then, it counts.
3. **When is twilight?** While the Sun is between the horizon and 12° below it, at dusk and at dawn.
   It's worked out from the site's position.
4. **Does an edited rule apply to earlier observations?** Yes. Needs are always derived from today's
   rules, so mending a rule mends the work list, and it also changes what old nights show.
5. **Which side of a change is its own instant on?** The later side.

## Rules that must always hold
1. A calibration never covers an observation on the other side of an instrument change.
2. A need closes only when its full count of matching exposures exists.
3. Rejecting an exposure reopens exactly the needs left short without it.
4. Twilight is planned only for calibrations that require it, and those are planned at no other time.
5. Nothing owed is forgotten: a need that's still open is in a session that ends before it expires,
   or else its observation is listed as at risk.
6. The work list never sends me to more sessions than it has to.
7. Only a scientist changes the rules, and no logged exposure is ever lost or rewritten.

## Other rules
- A need that fits several sessions joins the earliest, even if a later one takes the same
  exposures. So the number of sessions is the least possible, but the number of exposures may not be.
- An observation or an exposure may be stamped up to 5 seconds ahead of the server's clock.
- A session that doesn't require twilight goes in the first daylight that leaves it 15 minutes, or
  else in the first darkness that does. One that requires twilight goes in the first that does.
  Failing that, either takes the longest stretch there is.
- Sessions on different instruments may be at the same time.
- An instrument has one rule for each kind of calibration, and can't be removed.
- Settings are text, and are compared exactly, so "300" isn't "300.0" and "R" isn't "r". A setting
  that wasn't logged matches nothing.
- An observation's or an exposure's name is used once on its instrument. A repeat gets 409.
- An observation is accepted whatever settings it lacks. An exposure gets 422 if its kind has no
  rule, or it lacks a setting that the rule matches.
- A rejection is final. It reopens a need that has expired too, which then shows as `expired`.
- An expired need leaves the work list. It still closes if exposures taken in time are logged late.
- Withdrawing a change lets exposures count across its time again.
- Whether an exposure was in twilight is settled when it's logged, even if the site is later moved.
- No admin can remove an admin. What a removed member logged stays.
- Sizes: a name has up to 100 letters, digits and `._:+-`, a setting's value 100 bytes, and a reason
  or a description 1,000. A frame has up to 32 settings, and an instrument 50 rules. A rule asks for
  up to 1,000 exposures, within 31 days of its observation. Times are in the years 2000 to 2199.
