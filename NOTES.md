# Notes

## Rules that must always hold
1. A calibration never covers an observation on the other side of an instrument change that's in
   force. A withdrawn change separates nothing.
2. A need closes only when its full count of matching exposures exists.
3. Rejecting an exposure reopens exactly the needs left short without it.
4. An observation escapes a rule only by a setting that was logged with it.
5. Lengths never change whether a need is open, closed or expired, or what a rejection reopens. A
   logged observation, exposure or change is one instant.
6. Nothing owed is forgotten: a need that's still open is in exactly one session, which ends before
   it expires, or else is listed as at risk with the reason that it isn't. It never loses its room
   to a less urgent need.
7. A planned need that has no warning would still fit, alone, on a list made `within_hours` later.
8. Twilight is planned only for calibrations that require it, and those are planned at no other
   time.
9. The work list never has more sessions than it needs, wherever the sessions that it would plan
   without lengths all have room.
10. Every session has time for all of its jobs, and begins no earlier than `starting` or the clock.
    No two sessions on one instrument overlap, though those on different instruments may.
11. Asking for a work list, with or without `starting`, changes nothing that's stored, and no other
    reply.
12. No logged exposure or change is ever lost, or edited other than to reject or withdraw it once.
13. Only a scientist or an admin changes the rules.
14. There's always an admin left, even if two remove each other at the same moment.
15. A full logbook never stops a member from logging in, rejecting an exposure or withdrawing a
    change.
16. Following `next` gives all of a list, even from another list's cursor or a damaged one.

## Other rules
### Rules and needs
- An instrument has one rule for each kind of calibration, and can't be removed.
- Needs are always derived from today's rules, so an edited rule applies to earlier observations,
  and changes what old nights show. Matching a new setting reopens closed needs that can then never
  close, and removing a rule drops its open needs without a word.
- Settings are text, and are compared exactly, so "300" isn't "300.0" and "R" isn't "r". A setting
  that wasn't logged matches nothing.
- A length in a setting may have leading zeros. "86400.0" is a length, and "86400.1" isn't.
- Twilight is while the Sun is between the horizon and 12° below it, at dusk and at dawn. Whether an
  exposure was in twilight is settled when it's logged, even if the site is later moved. One that
  was also counts for a need that doesn't require twilight.
- A change's own instant is on its later side.
- An expired need leaves the work list. It still closes if exposures taken in time are logged late.
- A rejection reopens a need whose time has run out too, which then shows as `expired`.

### The work list
- The fewest sessions are planned without the needs whose length is unknown. A need that fits
  several of them joins the earliest, even if a later one takes the same exposures. So the number of
  exposures may not be the least possible.
- Of the fewest sessions, one that doesn't require twilight goes in the first daylight that leaves
  it 15 minutes, or else in the first darkness that does. One that requires twilight goes in the
  first that does. Failing that, either takes the longest stretch there is.
- A session with no `seconds` keeps one microsecond, since no exposure could be taken in an empty
  span. So it may be listed as that short, and a need that would fit only without that microsecond
  is `no_room`. Giving the rule a `setup_seconds` sets a shortest session.
- When needs get room one at a time, kinds and names are compared byte by byte, so `o10` is before
  `o2`.
- A need is listed as at risk only once, so one that's `no_room` isn't also `expires_soon`.

### Logging
- An observation's or an exposure's name is used once on its instrument. A repeat gets 409.
- An observation is accepted whatever settings it lacks. An exposure gets 422 if its kind has no
  rule, or it lacks a setting that the rule matches.
- A frame that's refused for another reason, or repeats an `Idempotency-Key`, gets the same reply
  whether or not the logbook is full.
- What a removed member logged stays, as does their name on a change that they withdrew. An admin
  who tries to remove their own account gets 403.
- An observation or an exposure may be stamped up to 5 seconds ahead of the server's clock.
- A logged time has to be in a night of the years 2000 to 2199, so from 2000-01-01T16:00:00Z up to
  2200-01-01T16:00:00Z. A `starting` may be earlier than that.
- A name has up to 100 letters, digits and `._:+-`, a setting's value 100 bytes, and a reason or a
  description 1,000. A frame has up to 32 settings, and an instrument 50 rules. A rule asks for up
  to 1,000 exposures, within 31 days of its observation.
