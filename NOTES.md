# Notes

## Open questions
1. **May a full logbook refuse a change, once tens of thousands more have been logged?** The ticket
   says that it refuses only observations and exposures. But changes are kept in memory too, and
   enough of them would lock everyone out, which breaks rule 16. So they get 507 from 60% of the
   memory limit, where frames get it from 50%. The alternative is to keep the logbook on disk.

## Rules that must always hold
1. A calibration never covers an observation on the other side of an instrument change.
2. A need closes only when its full count of matching exposures exists.
3. Rejecting an exposure reopens exactly the needs left short without it.
4. Twilight is planned only for calibrations that require it, and those are planned at no other
   time.
5. Nothing owed is forgotten: a need that's still open is in exactly one session, which ends before
   it expires, or else is listed as at risk with the reason that it isn't. It never loses its room
   to a less urgent need.
6. The work list never sends me to more sessions than it has to, wherever the sessions that it would
   plan without lengths all have room. Elsewhere a cleverer plan might fit more, or use fewer.
7. Only a scientist changes the rules, and no logged exposure is ever lost or rewritten.
8. An observation escapes a rule only by a setting that was logged with it.
9. No logged change is ever lost, or edited other than to withdraw it once, and only a change that's
   in force separates an exposure from an observation.
10. There's always an admin left, even if two remove each other at the same moment.
11. Every session has time for all of its jobs, and no two sessions on one instrument overlap.
12. Lengths never change whether a need is open, closed or expired, or what a rejection reopens.
13. No session begins before `starting`, or before the clock.
14. Asking with `starting` changes nothing that's stored, and no other reply.
15. A planned need that has no warning would still fit, alone, on a list made `within_hours` later.
16. A full logbook never stops a member from logging in, rejecting an exposure or withdrawing a
    change.
17. Following `next` gives all of a list, whichever other list's cursor I began with.

## Other rules
- An ordinary calibration is never planned in twilight, even when nothing else is left. Its
  observation is listed as at risk, and the operator decides. If it's taken then, it counts.
- Twilight is while the Sun is between the horizon and 12° below it, at dusk and at dawn. It's
  worked out from the site's position.
- Needs are always derived from today's rules, so an edited rule applies to earlier observations,
  and changes what old nights show. Matching a new setting reopens closed needs that can then never
  close, and removing a rule drops its open needs without a word.
- A change's own instant is on its later side.
- A rule is set aside only when the observation was logged with a different value for one of its
  `only_when` settings. One that wasn't logged sets nothing aside, and the need is like any other.
- Any operator may withdraw any change. It then has no effect on any need, rejection or session, but
  stays in its place in the list, with when it was withdrawn and the member's name, even if they're
  later removed. A withdrawal is final, and a second one gets 409.
- A backlog is too large for a change's `cut_off` if working it out takes over 5 seconds of CPU time
  or 256 MiB, or more memory than the server has free. If anything is logged or edited meanwhile, on
  any instrument, it's too large from a quarter of a second.
- A closed need that a change leaves short, but that still has time, is open again and isn't in
  `cut_off`.
- Any admin may remove any other member, even an admin. Removing yourself gets 403. So one stolen
  password can remove all the other admins, which the owner accepts.
- A frame that's refused for another reason, or repeats an `Idempotency-Key`, gets the same reply
  whether or not the logbook is full.
- A logged observation, exposure or change is one instant, whatever its rule's lengths are.
- The fewest sessions are planned first, without regard to lengths, and without the needs whose
  length is unknown. There, a need that fits several sessions joins the earliest, even if a later
  one takes the same exposures. So the number of exposures may not be the least possible.
- A session with no `seconds` keeps one microsecond, since no exposure could be taken in an empty
  span. So it may be listed as that short, and a need that would fit only without that microsecond
  is `no_room`. Giving the rule a `setup_seconds` sets a shortest session.
- Any need may set off planning one at a time, even the least urgent. A need that had a session may
  then become `no_room`, so long as its room goes only to more urgent needs, as rule 5 asks.
- When needs get room one at a time, kinds and names are compared byte by byte, so `o10` is before
  `o2`. Jobs, their observations and `at_risk` are listed in the same order as at any other time.
- A need is listed as at risk only once, so one that's `no_room` isn't also `expires_soon`.
- A length in a setting may have leading zeros. "86400.0" is a length, and "86400.1" isn't.
- An observation or an exposure may be stamped up to 5 seconds ahead of the server's clock.
- Of the fewest sessions, one that doesn't require twilight goes in the first daylight that leaves
  it 15 minutes, or else in the first darkness that does. One that requires twilight goes in the
  first that does. Failing that, either takes the longest stretch there is.
- A work list with `starting` is planned from then, on every instrument, and `within_hours` counts
  from then too. Its `as_of`, `night` and `dawn` go by the clock, as does whether a need is open.
- A need that's open now, but expires by `starting`, stays in `at_risk`, as rule 5 asks.
- A `starting` that has passed means now, even if it's before the year 2000. One that's more than
  168 hours after the clock gets 400, as does one that's empty or isn't a time.
- Sessions on different instruments may be at the same time.
- An instrument has one rule for each kind of calibration, and can't be removed.
- Settings are text, and are compared exactly, so "300" isn't "300.0" and "R" isn't "r". A setting
  that wasn't logged matches nothing.
- An observation's or an exposure's name is used once on its instrument. A repeat gets 409.
- An observation is accepted whatever settings it lacks. An exposure gets 422 if its kind has no
  rule, or it lacks a setting that the rule matches.
- A rejection is final. It reopens a need that has expired too, which then shows as `expired`.
- An expired need leaves the work list. It still closes if exposures taken in time are logged late.
- Whether an exposure was in twilight is settled when it's logged, even if the site is later moved.
- What a removed member logged stays.
- A list starts again from its beginning if its cursor is damaged.
- Sizes: a name has up to 100 letters, digits and `._:+-`, a setting's value 100 bytes, and a reason
  or a description 1,000. A frame has up to 32 settings, and an instrument 50 rules. A rule asks for
  up to 1,000 exposures, within 31 days of its observation. Logged times are in the years 2000 to
  2199.
