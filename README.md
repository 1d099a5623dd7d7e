# Calibrations Owed by Dawn

A telescope observation is only useful with its calibrations, which are reference exposures taken
with the same settings at about the same time. This HTTP service keeps an observatory's logbook,
works out which calibrations are still owed, and says when to take them before it's too late.

Scientists define **rules**, such as "each observation needs five biases with the same binning,
within 12 hours". Operators log observations, calibration exposures and instrument **changes**, such
as a new lamp, across which no calibration counts.

A **need** is what one observation is owed under one rule. It's **closed** once enough matching
exposures have been logged. Until then it's **open**, or **expired** if its time has run out or the
instrument has since been changed. The service's main job is the **work list**, which groups the
open needs into a few sessions, and warns of those that are about to lose their chance.

## Getting a work list
Build the server and start it:

    stet build
    ADMIN_NAME=admin ADMIN_PASSWORD='a long password' tmp/main

In another shell, log in, add an instrument with two rules, log an observation, and ask what to do:

    token=$(curl -s 127.0.0.1:8080/login --json '{"name": "admin", "password": "a long password"}' |
      sed 's/.*"token":"\([^"]*\)".*/\1/')
    api() { curl -s -w '\n' -H "Authorization: Bearer $token" "127.0.0.1:8080$@"; }
    now=$(date -u +%FT%TZ)

    api /instruments/FORS2 -X PUT
    api /instruments/FORS2/rules/bias -X PUT --json '{"matching": ["binning"], "count": 5,
      "from_minutes": -720, "until_minutes": 720, "exposure_seconds": 40}'
    api /instruments/FORS2/rules/sky_flat -X PUT --json '{"matching": ["filter"], "count": 3,
      "from_minutes": -2880, "until_minutes": 2880, "exposure_seconds": 90, "twilight": true}'
    api /instruments/FORS2/observations --json '{"name": "m83", "at": "'$now'",
      "settings": {"filter": "R", "binning": "2x2"}}'
    api /work-list

The last reply is the work list. This one was made at 21:15 UTC, before dusk in Chile, and has been
indented. Your times will differ, and the sessions may come in the other order.

    {"as_of": "2027-01-07T21:15:38.543259Z", "night": "2027-01-07",
     "dawn": {"from": "2027-01-08T09:06:00.000Z", "until": "2027-01-08T10:01:00.000Z"},
     "sessions": [
       {"instrument": "FORS2", "twilight": false,
        "from": "2027-01-07T21:15:38.543259Z", "until": "2027-01-07T23:36:00.000Z", "seconds": 200,
        "jobs": [{"kind": "bias", "settings": {"binning": "2x2"}, "count": 5, "seconds": 200,
                  "deadline": "2027-01-08T09:15:38.000Z", "observations": ["m83"]}]},
       {"instrument": "FORS2", "twilight": true,
        "from": "2027-01-07T23:36:00.000Z", "until": "2027-01-08T00:32:00.000Z", "seconds": 270,
        "jobs": [{"kind": "sky_flat", "settings": {"filter": "R"}, "count": 3, "seconds": 270,
                  "deadline": "2027-01-09T21:15:38.000Z", "observations": ["m83"]}]}],
     "at_risk": [
       {"instrument": "FORS2", "observation": "m83", "kind": "bias", "missing": 5,
        "risk": "expires_soon", "deadline": "2027-01-08T09:15:38.000Z"}]}

- `as_of` is when the list was made, `night` is the date of that evening, and `dawn` is the twilight
  that ends the night.
- A **session** is a time to work on one instrument, and the earliest is first. Its work takes
  `seconds`, and can be done at any time between `from` and `until`.
- A **job** is a run of exposures, which closes a need of each of its `observations`. The most
  urgent is first. Here you'd take five biases with 2x2 binning before sunset at 23:36, and then
  three sky flats with the R filter during the dusk.
- `at_risk` has the needs that can't wait for tomorrow's list, or couldn't be planned, in order of
  deadline. These biases are planned, but will have expired by this time tomorrow. The flats have
  two days, so they aren't listed.

Log each exposure once you've taken it. After these five, the biases leave the list. Rejecting one
as bad reopens the need, and the list then asks for one more:

    for i in 1 2 3 4 5; do
      api /instruments/FORS2/exposures --json '{"name": "bias-'$i'", "kind": "bias",
        "at": "'$now'", "settings": {"binning": "2x2"}}'
    done
    api /instruments/FORS2/exposures/bias-1/rejection --json '{"reason": "light leak"}'
    api /work-list

## What's proved, and what's only tested
The compiler proves these rules for every possible logbook:
- A need closes just when its full count of matching exposures exists, and no exposure counts for an
  observation on the other side of a change.
- Rejecting an exposure reopens exactly the needs that are left short without it.
- Every open need is in a session, or is listed as at risk with the reason that it isn't.
- Twilight is planned only for the needs that require it. Every session has time for its jobs, and
  no two on one instrument overlap.
- If no calibration takes any time, no plan that follows that rule on twilight could meet the same
  needs in fewer sessions.
- Only a scientist or an admin changes a rule, and no route removes an exposure or a change.

When time is short, the search that fits needs in isn't proved. Its sessions are checked on every
call instead, and that it fits in all that it should is only tested. So are the times of twilight,
signing in, that the routes save what was sent and reply with the proved answers, and that the data
outlasts a crash. A huge backlog can make a request fail.
[The last section](#the-proofs-and-tests-in-detail) has the details.

The rest of this page is for reference. NOTES.md has the finer rules.

## Running the server
It listens on `HOST` and `PORT` (127.0.0.1:8080), and keeps its data in the folder `DATA` (data/).
Twilight is worked out for Paranal, unless `LATITUDE` and `LONGITUDE` name another site in Chile.

**If an admin's password is stolen,** the thief can remove all the other admins. To recover, start
the server with a new `ADMIN_NAME` and `ADMIN_PASSWORD`, log in with those, and remove the bad
account, and any that it added. The name can't be a member's, or one that `ADMIN_NAME` has had.

### Memory and backups
The logbook is kept forever, and in memory. **Set the limit with `STET_MEMORY`,** as in
`STET_MEMORY=2G`. Otherwise it's the container's limit, or the whole machine's memory. The logbook
is full once half of that is in use, and the server's log then says `half of memory is used`.

| `STET_MEMORY` | Frames of 12 short settings | Frames of 32 settings at their longest |
|-|-|-|
| `256M` | about 70,000 | about 11,000 |
| `1G` | about 310,000 | about 50,000 |

Each observation or exposure is a frame. One that's sent with an `Idempotency-Key` takes more for a
day.

**When it's full,** new observations and exposures get 507 `memory`, and aren't saved, though
`/healthz` still says `ok`. Everything else works, before and after a restart, including the
recovery above. To log frames again, restart with more memory. Nothing is lost.
- Changes are kept in memory too, so they get 507 from 60%. With `256M`, that leaves room for about
  20,000 more that have the longest descriptions.
- Rejections and rules have no such stop. They'd have to add 15% of the limit to threaten a login,
  which with `256M` is roughly 30,000 rejections that have the longest reasons.
- A logbook that's already past half of the limit, as one from an earlier version may be, may need
  more memory before anyone can log in.

**To back up,** stop the server with SIGTERM or Ctrl-C, copy the whole `DATA` folder, as with `cp -a
data backup`, and start it again. Keep the copy on another machine, and keep it private, since it
has the members' password hashes. To restore it, stop the server, put the copy in place of `DATA`,
and start. That loses all that came after the backup, so removed members and old passwords come
back.

### Large backlogs
These figures are for one instrument with ten rules that each last a month, and frames of 12
settings. A request that fails on a backlog is likely to fail on a retry too, and a server with less
memory fails sooner.
- With 62,000 observations, as many exposures and over 500,000 needs open, the work list took 1.5 s,
  a rejection or a night's page about 0.2 s, and the server 410 MB.
- With 620,000 needs open and most of them `no_room`, the work list took 1 to 3 s, with or without
  `starting`. A change that cut off 620,000 needs took about 2 s.
- **The work list gets 507 if it needs over 1 GiB,** however much the server has. It needs the most
  when no two observations have the same settings. If the rules match 12 settings, it answered for
  20,000 such observations and failed for 30,000. If they match 4, it answered for 50,000 and failed
  for 60,000.
- **A rejection gets 422 `over_cpu` if it takes over about a second,** and the exposure then still
  counts. With 62,000 observations, it took up to 0.5 s if the month had 125,000 exposures of its
  kind. With 250,000, it has taken 0.5 to 0.8 s, but **has also been refused.** With 500,000, it was
  refused each time.

## Routes
Bodies are JSON, and times are RFC 3339. A night is named for the date of its evening, and runs from
16:00 UTC (noon in Chile's standard time) to the next. A span of time includes `from` but not
`until`. A scientist may do all that an operator may, and an admin all that a scientist may.
Below, `…` stands for `/instruments/:instrument`.

| Route | Who | Body, or what it returns |
|-|-|-|
| `POST /login` | anyone | `name`, `password`. Returns a bearer `token` |
| `POST /logout` | operator | |
| `POST /password` | operator | `password`, `new_password`. Returns a new `token` |
| `POST /members` | admin | `name`, `password`, `role` (`operator`, `scientist` or `admin`) |
| `GET /members` | admin | |
| `DELETE /members/:id` | admin | Removes any other member, even an admin |
| `PUT …` | scientist | Adds an instrument |
| `PUT …/rules/:kind`, `DELETE …/rules/:kind` | scientist | A rule, as below |
| `GET /instruments` | operator | Each instrument, with its rules |
| `POST …/observations` | operator | `name`, `at`, `settings` |
| `POST …/exposures` | operator | `name`, `kind`, `at`, `settings` |
| `POST …/exposures/:name/rejection` | operator | `reason`. Returns the needs that it `reopened` |
| `POST …/changes` | operator | `at`, which may be in the future, and `description`. Returns what it `cut_off` |
| `DELETE …/observations/:name` | operator | Withdraws a mistake |
| `DELETE …/changes/:id` | operator | Withdraws a change, which stays on record, as below |
| `GET …/nights/:night/observations` | operator | Each one's needs, `open`, `closed` or `expired` |
| `GET …/nights/:night/exposures`, `GET …/changes` | operator | What was logged |
| `GET /nights/:night` | operator | The times of its `dusk` and `dawn` twilights |
| `GET /work-list` | operator | `sessions` and `at_risk`, from now or from `?starting=`, as below |
| `GET /healthz` | anyone | |

The lists of observations, exposures and changes come 200 at a time, or as many as `?limit=` says,
from 1 to 200. If a reply has `next`, send that as `?cursor=` for the rest. A cursor from any other
list, such as another night's or instrument's, starts a list from its beginning.

### Rules
A rule says that an observation needs `count` exposures of its kind, with the same values for
the settings in `matching`, between `from_minutes` and `until_minutes` after the observation
(negative is before it). With `twilight`, they must be taken in twilight. One exposure counts toward
every need that it matches.

**Putting a rule again replaces all of it, so the fields that you leave out are reset.** For
example, a twilight rule that's sent again without `twilight` accepts flats from broad daylight.

A rule may also say how long its calibrations take. `exposure_seconds` is for each exposure, and
`setup_seconds` is spent once for each job. Each is a whole number from 0 to 86,400, and is 0 unless
it's given. `seconds_from` names one of the settings in `matching`, such as a dark's `exptime`, and
the observation's value, rounded up to whole seconds, is added to each exposure. That value must be
digits, optionally with a point and more digits, and at most 86,400. Lengths only affect the work
list, and never whether a need is open, closed or expired.

With `only_when`, as in `{"mode": "spec"}`, a rule is set aside for an observation that was logged
with a different value for any of those settings. A setting that wasn't logged sets nothing aside.
**To keep such a rule off a frame, log the setting,** with a value such as `"none"` if need be. If
the observation is already logged, withdraw it and log it again.

### Changes
**A change's reply** has `cut_off`, the needs that were open or closed and that the change leaves
expired, each with `observation`, `kind` and what's now `missing`. It lists the first 200, by kind
and then observation's name, byte by byte, and `cut_off_count` counts them all. **If you didn't
expect those, check the change's time and instrument, and withdraw it if it's wrong.** A planned
change doesn't list the needs whose deadline it only brings forward. Nor is a closed need listed if
the change leaves it short but it still has time, since it's then open again.

**The reply may have neither field,** though the change is still logged. That happens if working
them out takes over 5 seconds of CPU time or 256 MiB, or more memory than the server has free. It
also happens if it takes over a quarter of a second and anything else is logged or edited meanwhile,
on any instrument. That has been seen with 300,000 needs.

**A withdrawn change** has no effect on any need, rejection or session. It stays in its place in the
list of changes, with two more fields: `withdrawn_at`, and the member's name as `withdrawn_by`. A
second withdrawal gets 409 `already_withdrawn`. To restore a change, log it again.

### The work list
It covers all that's still open, from any night. A job's `seconds` are its setup plus its exposures,
and a session's are the sum for its jobs. A session lies in one stretch of daylight, darkness or
twilight, and lasts at least its `seconds`.

**To plan from when work starts,** add `?starting=2027-01-07T12:00:00Z`, writing any `+` as `%2B`.
`sessions` and `at_risk` are then what you'd get by asking at that time, if nothing were logged
meanwhile, so `within_hours` counts from then. But **`at_risk` also has the needs that are open now
and will have expired by then,** as `no_time_left` unless a setting or a length is unknown.
The reply has the time that it planned from as `starting`, and its `as_of`, `night` and `dawn` go by
the clock. A time that has passed means now. One that's more than 7 days ahead gets 400, as does a
value that's empty or isn't a time. **Any parameter but `starting` and `within_hours` gets 400,**
with its name as `field`. Other routes ignore a parameter that they don't know.

An instrument's twilight sessions and its others are planned separately. If the fewest sessions that
cover the needs, planned without regard to lengths, all have room, they stand. Otherwise needs get
room one at a time, in order of deadline, then kind, then observation's name:
1. A need joins the session to which it adds the fewest seconds, and the earliest of those.
2. Failing that, it starts a session as early as it can, in the first daylight with room or else the
   first such darkness. One that requires twilight takes the first twilight with room.
3. Failing that, it's `no_room`, and later needs still get their turn.

**The fewest sessions can put work in darkness that could have waited for daylight.** Five hours of
darks that are due in a week will join an arc that has to be taken tonight, since that saves a
session, though it costs observing time.

Sessions shrink and shift to make room, and where two could use the same spare time, the earlier is
listed with it. **Where room is short, a cleverer plan might fit more, or use fewer sessions.** One
need's exposures are never split between sessions, so **taking part of a `no_room` need may let the
rest be planned.**

Any need can set off planning one at a time, even the least urgent, and that may fit less. So **a
need that had a session can become `no_room` when a less urgent one is added.** The room that it
loses goes only to more urgent needs.

`at_risk` has an entry for each need that isn't planned, or is about to lose its chance:

| `risk` | Meaning |
|-|-|
| `expires_soon` | It's planned, but wouldn't fit after 24 hours, or `?within_hours=`, as below |
| `only_twilight_left` | It doesn't require twilight, and has no other time left, so it isn't planned |
| `no_time_left` | No suitable time remains before its deadline or a planned change |
| `no_room` | Suitable time remains, but it got no room. The entry's `seconds` are what it would take alone |
| `unknown_length` | Its value for `seconds_from` isn't a length. Only `unknown_setting` outranks this |
| `unknown_setting` | The observation was logged without a setting that the rule matches |

A planned need is `expires_soon` just when, after `within_hours`, no single stretch of suitable sky
has room within its time limits for the seconds that it would take alone. An exact fit is room, and
a need that takes no time only needs an instant. Other needs are ignored, so **they can still crowd
out one that had no warning.** `within_hours` is a whole number from 0 to 1,000.

## The proofs and tests in detail
**Proved of a need,** whatever is stored. src/state_claims.stet says what's owed by looking at every
row, and the rows that the code fetches are proved to give the same answers.
- A rule is set aside just when the observation was logged with a different value for one of its
  `only_when` settings. So leaving a setting out never cancels a calibration.
- An exposure never counts for an observation on the other side of a change. Here and below, that
  means a change that's in force. One that's withdrawn makes no difference.
- A need lacks exactly its count, less the exposures that match it and haven't been rejected. It's
  closed just when it lacks none. Otherwise it's open until its time limit or the next change,
  whichever is first, and is expired from then on.
- A rejection takes one exposure from each need that it covered, and none from any other. It reports
  just the needs that were closed and now aren't, each with the right status and deadline. Any
  stored exposure can be rejected once, unless the server runs short of memory or time.
- Each need in a change's `cut_off` wasn't expired before it and is after it, and has the right
  `missing`. If `cut_off_count` is at most 200, no such need is left out.

**Proved of the work list,** for any stored rows, time, `starting` and site. A need is open or not
by the clock, and the time that it has left is counted from when the list is planned.
- The list is planned from the later of `starting` and the clock, and no session begins before then.
  The reply shows that time if you gave `starting`, and not otherwise.
- No open need is left out. Each is in a session, or is in `at_risk` with a reason for having none.
- A need is in `at_risk` just when it can't be planned, got no room, or wouldn't fit alone in one
  stretch of suitable sky after `within_hours`. That a list made then does plan a need which had no
  warning, if it's alone, is only tested.
- A session is wholly in twilight or wholly out of it. Twilight goes only to needs that require it,
  and those are planned at no other time.
- Each need that a job names is open. The job's count is at least what it lacks, its `seconds` are
  at least what that takes, and an exposure of the job's kind and settings counts toward it at any
  time in the session.
- A session's `seconds` are the sum for its jobs, and it lasts at least that long. No two sessions
  on one instrument overlap.
- An entry in `at_risk` has the right shortfall and deadline. It's `only_twilight_left`,
  `no_time_left`, `unknown_length` or `unknown_setting` just when the table above says so, and a
  `no_room` entry has the right `seconds`.
- If no open need takes any time, then none is `no_room`, and no plan that follows the rule on
  twilight could use fewer sessions. With lengths, the same holds unless the planner turns to giving
  needs room one at a time. That it does so only when the fewest sessions lack room is only tested.

The search that gives needs room one at a time isn't proved. There, the rules above hold because its
answer is **checked on every call**: each session must have room, overlap no other, and keep to its
stretch of sky and its needs' time limits, or the request fails. **That a `no_room` need couldn't be
fitted in at its turn is only tested.**

**Proved of what any route saves,** and also checked on each write:
- Only a scientist or an admin changes an instrument or a rule, and a rule always has its
  instrument. The limit of 50 rules is checked, but isn't proved.
- No observation or exposure is logged more than 5 seconds before it's taken.
- An exposure is never removed, or edited other than to reject it once.
- An instrument change is never removed, or edited other than to withdraw it once. An observation
  has no such rule: withdrawing one deletes it.

**Where the proofs stop.** They don't rule out a panic, or a request that runs out of memory or
time, as under [Large backlogs](#large-backlogs). The proofs trust the store's tables and indexes,
and the role that sign-in reports. They also trust the times of twilight (`Site.is_twilight`) and
the length that's read from a setting (`whole_seconds`), both of which are only tested.

**Only tested:**
- The routes: that they accept a valid request, save what was sent and whether it was in twilight,
  and reply with what those proved functions give. That includes which observations are on a night's
  page. Random edits and withdrawals are sent to the server, and compared with a copy of its tables.
- Against a slow model, on random logbooks: that a job asks for no more exposures, seconds or
  settings than it has to and has the right deadline, that nothing is listed twice, and the order of
  the work list. Also the start, the count, the sky and the settings that a night's page shows for a
  need. The model checks what's proved, too.
- Against a slow model of the three steps above: which needs get room, in which sessions and at what
  times. That includes that none loses its room to a less urgent one, and that a `no_room` need is
  in no session.
- On random logbooks: that a list with `starting` is the one that you'd get at that time, plus the
  needs that expire meanwhile, and that its `night` and `dawn` go by the clock. Through the server:
  which parameters and which values of `starting` are refused, and that asking changes no stored row
  and no other reply. The compiler also checks that the route saves nothing.
- On generated logbooks: that the work for each row barely grows with the number of rows, and that
  frames that are alike take no more memory to answer for if they have more settings.
- By examples: that a session prefers daylight, and the times of twilight, which agree with another
  formula to about a minute. Also how a length is read from a setting, and how a withdrawn change is
  listed, with its time and its member.
- A change's `cut_off_count`, the order of `cut_off`, and which are its first 200. Also that they
  allow for a write that comes at the same time, and that a change is logged when its backlog is too
  large for them.
- That following `next` gives all of a list, from each other list's cursors.
- On the built server: that a full logbook takes every other write, before and after a restart,
  whether the smallest or the largest frames filled it.
- In simulation: who may use each route, concurrent requests, and that what was acknowledged
  outlasts crashes and failing disks. That includes that an admin is left when two remove each other
  at once, which rests on the store's refusing a write whose caller has been removed.
