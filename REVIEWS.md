# Reviews

## 2027-01-07, of 22d925b
One bug, in paging. No need, rejection or work list was found to be wrong. Times below are in UTC,
in January 2027, at Paranal.

### Bug: a cursor from another night or instrument gives an empty list
**Input.** On instrument `A`, log observation `a` for 03:00 on the 6th, and `b` and `c` for 03:00
and 04:00 on the 7th. Take `next` from the first request below, and send it with the second, as a
client would that goes back a night without clearing its cursor.

    GET /instruments/A/nights/2027-01-06/observations?limit=1
    GET /instruments/A/nights/2027-01-05/observations?cursor=NEXT

**Right answer.** Observation `a` with its needs. NOTES.md says "A list starts again from its
beginning if its cursor is damaged, or is from another list."

**What it did.** 200 with `{"observations":[]}` and no `next`, so the night seems to have no
observations and to be owed nothing. A night's exposures do the same. So does a cursor from
instrument `B`'s observations, when it's sent for `A`'s on the same night. It also happens at the
default page size.

The list did start again for a cursor from an earlier night, from `A` sent to `B`, from another kind
of list or another instrument's changes, and for a damaged one.

### For the owner to decide
Each of these was seen. None breaks a written rule, but each could hurt a user.
1. **A need can lose its last real chance with no warning.** `expires_soon` counts any suitable
   instant as a chance, even if the exposures can't fit there. Give a twilight rule `count` 5,
   `exposure_seconds` 90 and `until_minutes` 2880, and log an observation for 09:08 on the 7th. The
   list from 08:00 on the 8th plans it, with nothing at risk. The list from 08:00 on the 9th has it
   as `no_room`, since that dawn leaves 2 minutes for 450 s. Its last real chance was the dusk, 16
   hours after the first list. The ticket on lengths kept `expires_soon` as it was. Should it now
   count only time in which the need would fit?
2. **A change that's logged after it happened drops needs without a word.** With a need open for an
   observation at 07:00, log a change for 12:00 that day, once that has passed. The need expires, and
   is in neither `sessions` nor `at_risk`. The change's reply doesn't name it, so only the night's
   page shows the loss. A mistyped time or instrument does the same, until it's withdrawn. If a
   retry without an `Idempotency-Key` logged the change twice, both have to be withdrawn. Should the
   reply list the needs that it cut off, as a rejection's lists those that it reopens?
3. **Any operator can delete an observation without a trace,** and its needs go with it. A withdrawn
   change stays on record, with who withdrew it. Should an observation too?
4. **A misspelt value cancels a calibration.** With `only_when` of `{"mode": "spec"}`, an
   observation that's logged with `SPEC` is owed nothing, and nothing warns of it.
5. **A need that's longer than any daylight or darkness is never planned.** 15 darks of an hour each
   are `no_room`, with 31 empty days to take them in. README.md says to take part of them by hand.
6. **A bad exposure can't be rejected when memory is full** (507), so the needs that it closed stay
   closed. NOTES.md says only that logging is refused. Withdrawing a change or an observation, and
   logging in, still work.
7. **A huge backlog gets no answer at all.** Both errors say to ask for less, but there's no way to.
   Both take about a thousand frames a night or more, for a month.
   - The work list got 507 with ten month-long rules and 30,000 observations that differ in one of
     12 matched settings, or 60,000 that differ in one of 4. It answered for 20,000 and 50,000.
   - A rejection got 422 `over_cpu` with 62,000 observations and 250,000 or more exposures of its
     kind in reach. README.md has 0.65 s for that many exposures. With 125,000, it took 0.5 s.

These are as NOTES.md says, and the owner has accepted them: removing a rule drops its open needs,
matching a new setting reopens closed ones, a need that could never fit can cost a more urgent one
its session, and one stolen password can remove the other admins. README.md's way to recover from
that works.

### What was tried
All of it was through the built server.
- 1,500 random logbooks, against a model written for this review: every need, what each rejection
  reopened, and 4,500 work lists, with and without `starting`, lengths and enough room. All agreed.
- Odd times, names, settings, rules and queries, and paging through 450 rows with the same time.
- A stranger, each role, a removed member, a changed password, repeats, eight rejections of one
  exposure at once, and two admins removing each other, 30 times.
- Six kills and stops during writes, which lost nothing that was acknowledged. Also a second server
  on the same data, data behind a link, and full memory.
- A data file cut short. After a clean stop, the server refuses to start. After a kill, it takes the
  cut for a torn write, and starts without the lost rows, with one line in its log.
- A month of 62,000 observations, with up to 50 rules and 500,000 exposures. With ten rules, the work
  list took 2 to 4 s, apart from item 7.

## 2027-01-07, of cf3ed83
A second review of the same code, which looked where the first didn't. One new bug, in logging in.
No need, rejection or work list was found to be wrong. The bug in paging, above, is still open.

### Bug: a full logbook stops people from logging in, and a restart makes it worse
**Input.** Start with `STET_MEMORY=1G`, add an operator, and log a change. Log observations of 12
settings until they get 507, which took about 514,000. Then `POST /login` as the operator, with the
right password, so as to withdraw the change or read the work list. Restart the server with the same
settings, and try again.

**Right answer.** 200 and a token. NOTES.md says that once memory is three quarters full, the
logging of frames is refused, "but a change can still be withdrawn", and that any operator may
withdraw one. That takes a token. The logbook is kept forever, so every server gets here in time.

**What it did.**
- Before the restart, the operator got 507 `memory`, though the admin could still log in.
- After it, both got 503 `unavailable`, and still did 100 seconds later. So whoever had no token
  could neither withdraw a change nor read the work list, and `/healthz` said `ok`.
- README.md's way to recover from a stolen password failed, since the new `ADMIN_NAME` got 503 too.
  Tokens from before still worked, as a thief's would, to read, withdraw and remove a member.

The operator was refused in the same way at 256M and 512M. At 128M, filled by one client, they could
log in until the restart, and then got 507. So the first review's "logging in still works" (its item
6) holds only sometimes. Nothing was lost, and a restart with more memory let everyone in.

### For the owner to decide
Each of these was seen. None breaks a written rule, but each could hurt a user.
1. **Nobody is warned that the logbook is filling, or can't be written.** `/healthz` said `ok` while
   writes got 507 for memory or a file that couldn't grow, and 503 for a data folder that was gone.
   README.md mentions neither `STET_MEMORY` nor backups, though one flipped bit in the data file
   keeps the server from starting. Only the server's log speaks of those.
2. **The fewest sessions can spend the night on work that could wait for daylight.** Log an
   observation for 16:40 UTC, with a rule for five darks of an hour each, due in a week. They're
   planned in that day's daylight. Add a rule for one arc of 10 s, from 480 to 840 minutes, which is
   all darkness. The darks now join it, from 00:40 to 06:40, and take five hours of observing time.
   That's rule 6 as it's written. Should sparing the night come before saving a session?
3. **An observation that's logged too late for its needs gets no warning.** With the year mistyped
   as 2026, it gets 201, and is in neither `sessions` nor `at_risk`. Only the reply's `night` shows
   the slip. Should the reply name the needs that have already expired?
4. **Editing a rule resets the fields that are left out.** Put a twilight rule again with a longer
   `until_minutes` and no `twilight`, and a flat from broad daylight closes its need. The reply
   doesn't say what changed, and no route shows the earlier rule. Should one?
5. **A misspelt query is ignored.** `?start=` or `?Starting=` gives the list from now, and
   `?within_hour=` the usual 24 hours. A misspelt field in a body gets 400. Should these too?

### What was tried
All of it was through the built server.
- Data written by the builds of 5c9191f and 8ec542d, after a stop and after a kill. Every list and
  work list was the same after the upgrade, apart from the new fields. An older build refused data
  that it would have lost.
- Every twilight of four years, at six sites that include the four corners allowed, against NOAA's
  formula. Each time was within 65 s. A site that's out of bounds or isn't a number is refused.
- 161 random sets of ten rules on 31,000 observations, many with windows of a minute or two, giving
  up to 67,000 sessions. The slowest list took 2.1 s. No session overlapped another or lacked room,
  and no need was listed twice.
- Up to 12 large work lists at once, while logging and rejecting, with 300 MB to 8 GB of memory. The
  server stayed up, and every observation was saved. At 512 MB or less, some lists or rejections got
  503. A list that's made while a change comes and goes shows it for all rules or for none.
- A data file that can't grow, and each file with a flipped bit or missing. Nothing was lost without
  a refusal. With the data folder swapped while in use, one write went to the old folder, and the
  rest got 503.
- Repeated JSON keys and `matching` names, nulls, a leap second, names such as `a..` and `a+b` in
  paths, members' names that differ in case or in how an accent is encoded, reused idempotency keys,
  a cursor whose row was withdrawn before a restart, and README.md's example as it's written.
- One quibble: the years 2000 to 2199 go by nights, so `2000-01-01T03:00:00Z` is refused, and a
  change for `2200-01-01T10:00:00Z` is accepted.
