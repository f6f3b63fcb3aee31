# startime

startime is a Linux daemon that runs a radio telescope's observations. An astronomer submits a position in the sky, a duration and a recording command. The daemon starts that command when the target is high enough, and scans a known reference source before and after it, so that the data can be calibrated. It leaves time for the dish to turn, favors the targets that set soonest, and plans again when a recorder fails.

## Make an observation

This example takes under a minute, and works at any hour. It uses fast.json, a sample site with a very quick dish whose commands only print and sleep, and a target that never sets there.

From the top of the project, build the program and start the daemon:

    stet build
    cp tmp/main tmp/startime
    export PATH="$PWD/tmp:$PATH" STARTIME_SOCKET=dish.sock
    startime serve --site fast.json --data data 2> daemon.log &
    sleep 1

Ask for five seconds on a target, whose position is J2000. The recording command comes after `--`.

    startime submit --name demo --ra 02:00:00 --dec -88:00:00 --duration 5s \
      -- sh -c 'echo recording $STARTIME_NAME; sleep $STARTIME_SECONDS'

That prints the observation's id, which is `1` in a new data folder. Give the dish time to turn and make its three scans, and then see what came of it:

    sleep 20
    startime show 1

It prints this, with your own times in UTC:

    1: demo at 02:00:00 -88:00:00 is calibrated
    Its calibrated data is in recordings/1-1
    ATTEMPT  SCAN    SOURCE  START                     END                       OUTCOME
    1        before  A       2027-01-07T20:13:55.000Z  2027-01-07T20:13:57.000Z  succeeded
    1        target  demo    2027-01-07T20:13:59.000Z  2027-01-07T20:14:04.000Z  succeeded
    1        after   A       2027-01-07T20:14:06.000Z  2027-01-07T20:14:08.000Z  succeeded

The commands ran in that folder, so it has whatever they wrote. List it, read the recorder's output, and stop the daemon:

    ls data/recordings/1-1
    cat data/recordings/1-1/target.log
    kill $!

These print:

    after.log  before.log  target.log  turn.log
    recording demo

For a real dish, start from parkes.json, which has realistic speeds and sources, and see [The site file](#the-site-file). **Commands run as the daemon's user,** so give it an account of its own. Only that user and `socket_group` can connect. Everyone who can is trusted with that account, and may cancel anyone's observation.

## What is proved

The compiler proves these rules for every input, taking the astronomy's answers as right. A *scan* is the time set aside for one recording, including its time to overrun and be stopped.

- **Sources stay above the limit.** Every scan, planned or started, lies wholly between a rising of its own source and the next setting, at the site file's place. That's checked whenever a scan is made, and the check is proved to leave out no moment. No recorder is launched once the clock is past its scan, and its SIGKILL is set for the scan's end at the latest.
- **A target keeps to its dates and its elevation.** Its scan, planned or started, lies wholly within its dates, and within one pass above its own `--above` and the dish's limit. Reference scans go by the dish's limit alone. The other rules here hold whatever the dates are.
- **The dish records what was asked for.** A planned observation has its request's target and length, between two scans of one of the site's reference sources, and its planned times keep both gaps. Each recorder is given the source, length and command of its request, or the site's for a reference scan.
- **Recordings never overlap.** No two scans in a plan overlap. Whatever the plan says, a recorder is started only once the last is known to have ended. A kernel lock is also checked at every start.
- **The dish has time to turn.** A plan leaves time between scans for both drives and for settling, at the site file's rates. Whatever the plan says, a recorder is started only once its own turn has succeeded, and the turning time has passed since that began. After a turn that didn't lead to its recording, the next has time to come from anywhere above the horizon. A turn that fails by itself sets a rest of `retry_seconds`, and no turn begins while one is set.
- **Calibrated data was bracketed.** An attempt is calibrated exactly when its recording and both of its reference scans succeeded, with each gap within the limit. A recording has succeeded only if its saved start and end are at least nine tenths of its time apart. One that lasts that long gets its command's outcome, unless it was being stopped.
- **The history is kept straight.** Each recording is filed under the observation, attempt and scan that it was started for, and is never changed afterward. A first scan that failed isn't filed. The daemon answers `status` and `show` with the state that follows from that history, or `running` for the observation that has the dish.
- **Urgent targets choose first.** Within one plan, targets choose their times in the order that their passes count as ending, and none is moved for one that chooses later. Those on their last day go first, and those that are marked as behind go last.
- **A series is complete.** An accepted series has as many visits as were asked for, with consecutive ids. Each has its own dates, and the rest of the request, including `--above`.
- **Requests keep to the limits.** No request is accepted with dates out of order or over 730 days ahead, or if it would take the daemon's count of those waiting over 1,000.
- **Cancels and expiries are exact.** A cancel that's reported covers all the unfinished observations that it names, and no others. Whenever the daemon looks, it expires exactly those that are still waiting once `until` has come, and saves that first. A running daemon never undoes an expiry, or starts a command for an observation that's canceled or expired. None that has data is called `expired`.
- **Saving comes before reporting.** An observation is reported as accepted or canceled only after it has been saved, and its JSON reads back unchanged. Saving a single observation writes that JSON durably. A new one never takes the id of one that the daemon has, and a running daemon forgets none.

## What is only tested

The rest is only tested, and the proofs don't rule out a panic. The tests use simulated time with kills, power cuts, and disks that fail or hang, and the scripts in test/ use real processes and a full queue.

- **The astronomy** is tested against published examples and a second method. It says where a source is on a given date, and when it rises, sets or crosses an elevation, with the 0.05° margin.
- **Finding a time** is tested on drawn timetables, and on requests that only just fit. Nothing proves that a request that fits is accepted, that one that's accepted is planned and run, or that a target gets the earliest time that's left, such as right at `from` or as its pass begins. The other refusals, and counting those that are waiting, are only tested too.
- **What the order goes by** isn't proved. That's which moment a pass counts as ending at, which observations go behind or get their places back, and planning again when a last day begins. Nor is the choice of reference source. The proved rules hold whatever is chosen.
- **Where a turn starts from** is only tested for a planned turn, and after a restart, an idle spell or a jump of the clock. So is the rule that nothing cuts the dish's rest short.
- **Running a command** is only tested. That covers its arguments, variables and folder, noticing that it has ended, measuring its times, and stopping one that overruns or is canceled. It also covers keeping the gaps when a recorder ends on time and the next scan moves up.
- **Retries** of turns, scans and observations are only tested, and so are giving a repeated scan a new folder and looking for expiries on time.
- **The files** are only tested, apart from saving a single observation. That covers their names, saving several at once, saving each scan's result, loading them after a restart, finding a series whole or not at all, and passing over ids that only have recordings left.
- **Input and output** are only tested. That covers reading the command line, the socket and the clock, and sending and printing replies, including the times in `plan`.

## The command line

    startime submit --name Vela --ra 08:35:20.6 --dec -45:10:35 --duration 30m -- record
    startime plan        # the timetable, in UTC
    startime status      # every observation, and its state
    startime show 1      # each scan of one observation
    startime cancel 1

An observation is `waiting` or `running`, and ends as `calibrated`, `uncalibrated` (it has data, but not both scans), `failed`, `canceled` or `expired`. SIGTERM stops the daemon, and the next one takes up what's left.

## The site file

| Field | What it is |
|-|-|
| `place` | `latitude`, `longitude` (east) and `elevation_limit`, in degrees |
| `azimuth_degrees_per_minute`, `elevation_degrees_per_minute` | How fast each drive turns |
| `settle_seconds` | Added to every turn |
| `turn_command` | Optional. It points the dish before each scan, and leaves it tracking |
| `references` | The reference sources, each with a `name`, `ra` and `dec` |
| `reference_command`, `reference_seconds` | How one is scanned, and for how long |
| `allowed_gap_seconds` | The most that may pass from the first scan's end to the observation's start, and from its end to the second scan's start. The time between the two scans has no limit |
| `overrun_seconds` (10) | How late a recorder may end before it gets SIGTERM |
| `stop_seconds` (5) | How long after that it gets SIGKILL |
| `max_attempts` (3) | How many times an observation is tried. Each attempt has as many tries at its second scan, and is given up after as many failed turns to that |
| `retry_seconds` (60) | The pause before an observation is tried again, and the dish's rest after a failed turn |
| `socket_group` | Optional. The number of the group that may use the socket |

## Recording commands

A recorder should record for `$STARTIME_SECONDS`, and then exit with 0 and leave nothing running. If it exits with 0 before nine tenths of that time have passed, it has failed, and its outcome is `ended early`. That goes for the target and both reference scans, but not for a turn. Every command also gets these variables:

| Variable | Value |
|-|-|
| `STARTIME_ID`, `STARTIME_ATTEMPT` | The observation, and which attempt this is |
| `STARTIME_SCAN` | `before`, `target` or `after` |
| `STARTIME_NAME`, `STARTIME_RA`, `STARTIME_DEC` | The source |
| `STARTIME_START`, `STARTIME_AZIMUTH`, `STARTIME_ELEVATION` | When the scan begins, and where the source is then |

It runs in `recordings/ID-ATTEMPT/` under the data folder, where its output is logged. A reference scan that's repeated runs in a new, empty folder inside that one, with its log: `before-2`, `before-3` and so on, or `after-2` and so on. The highest number holds the latest try, and nothing is moved or removed. Leave `before.log` to the daemon: after a crash, that's how it knows that a first scan was tried. `observations/ID.json` has each observation's history. A file such as `observations/8-14.unfinished` marks a series that's being saved. Leave it to the daemon, which removes those observations if it finds one at its start.

## Dates and repeat visits

    startime submit … --from 2027-03-01T14:00:00Z --until 2027-03-02T04:30:00+11:00 -- record
    startime submit … --from 2027-03-01T00:00:00Z --every 1sd --times 7 -- record
    startime cancel 5 --later   # visit 5, and the later ones of its series

**Dates.** `--from` and `--until` are each optional, and need a zone. The target's recording starts at `from` or later, and is over by `until`, including its time to overrun and be stopped. Its reference scans may lie outside them. `plan` covers the first two passes in what's left of the dates, however far off, and `show` gives the dates in UTC. An observation that's still waiting when `until` has passed is `expired`, or `uncalibrated` if it has data, and that's final. One that's running still gets its second scan.

**Visits.** `--every` and `--times` go together, and ask for 2 to 1,000 visits. The interval is whole seconds, such as `90m` or `14d`, or whole star days of 86,164 seconds, such as `7sd`. The first visit has the given dates, where `from` defaults to now, and `until` to one interval after `from`. Each later visit's dates are one interval later. Each is an ordinary observation, and `submit` prints their ids, which are consecutive. `cancel --later` passes over visits that have finished, and is refused if that leaves none.

**The whole request is refused** if `until` isn't after `from`, a date is over 730 days ahead, a series' dates are longer than its interval, it or any visit couldn't be observed within its dates on an empty dish, or over 1,000 would be waiting.

## Choosing the elevation

    startime submit … --above 55 -- record

`--above` takes degrees from 0 to 90, with any fraction. For that observation, a pass begins when the target climbs through that elevation and ends when it sinks through it, with the usual margin of 0.05°. In every attempt, the target's whole recording lies within one such pass, including its time to overrun and be stopped, and on a free dish it starts as the pass begins, if its reference source allows. The plan's order and its two passes go by these passes. It goes together with dates, each visit of a series has it, and `show` gives it. It doesn't apply to reference scans, and it never lowers the dish's own limit.

The request is refused if the target never gets that high, doesn't stay that high for long enough, or couldn't be observed that high within its dates on an empty dish.

## How the plan is made

**Order.** A pass counts as setting at `until`, if that's sooner. An observation is on its last day when 24 hours or less of its dates are left, counted from now or `from`, whichever is later. Those choose their times before all others, unless they keep failing to start. None interrupts the one that has the dish, except to take its place back, as below.

**Choosing the reference source.** The daemon counts how often each source has failed an observation, in a first scan or the turn to one. It uses the source that has failed it least, among those that let it finish at most twice the allowed gap later than the soonest does, so it never waits hours for another to rise. A restart forgets the counts. Apart from that, the source that finishes soonest wins, even if the target then starts minutes after `from`, or minutes into its pass.

**Failing to start.** A failed first scan, or turn to one, costs no attempt, but an observation goes behind the others after `max_attempts` of them, until any first scan succeeds. When a turn succeeds, each that's behind for failed turns alone gets its place back for one more try, even though the dish has just turned for another, which loses no attempt by it. Each gets this once until a first scan next succeeds.

## What fits an empty dish

A request fits if there are times for its three scans that keep every rule, whether its recorders keep good time or overrun, with each gap at least `overrun_seconds + stop_seconds` under the allowed one. The first turn is taken to be the longest. The dish may wait on either side of the target, as when the reference source sets just before it.

**The margin.** The stars drift a little between a request and its time, so one that only just fits is too close to call. It's refused unless it would still fit with every source 0.005° lower, every turn 1 second longer, and the dish free 1 second later. One that has twice that to spare, and a second before `until`, is accepted. That's beyond the 0.05° by which every source has to clear its limit. For a target that's climbing or sinking, 0.005° is a second or two, but it can be minutes of a pass that barely clears the limit or `--above`.

## The socket

Send one line of JSON, and read one back. The `type` is `submit`, `status`, `plan`, `show` or `cancel`, and the last two take an `id`. src/protocol.stet has the replies.

    {"type":"submit","target":{"name":"Vela","ra":"08:35:20.6","dec":"-45:10:35"},"seconds":1800,"command":["record"]}
    {"type":"accepted","id":1}

`submit` may also have the number `above`, `from`, `until`, and both of `every_seconds` and `times`, and its reply has the first id. `cancel` may have `"later":true`.

## Limits

- **Turning is up to `turn_command`.** The dish is taken to have an azimuth and an elevation drive that move together, with no cable wrap and no blind spot overhead. A dish that has to unwind needs a slower azimuth rate in its site file.
- **A turn may begin before its source has risen,** so as to arrive at the rising. At the site in parkes.json the source may then be 2° under the limit, and the command has to allow for that. Nothing parks the dish after its last scan, and nothing here replaces its own limit switches.
- **There's no watchdog.** While the daemon is suspended or stuck on a disk, a recorder can overrun, and it has still succeeded if it exits with 0 and is known to have run for long enough. So data that overran while the daemon was suspended can count as calibrated, even if it ran past `until` or below `--above`. The next recorder waits for it.
- **A daemon that's held up counts only the time that it knows of.** That includes the second or two that it may take to plan a full queue. Saving over 32 observations at once, as for a long series, also waits for all else that's being written to that disk. A recorder that ends meanwhile is taken to have ended within a second of when it was last seen, and the nine tenths go by the saved start and end. So a good recording can be called `ended early`, and one that's up to a second too short can pass. A gap may be up to a second longer than it's taken to be.
- **Accepted dates aren't a booking.** Each request is only checked against an empty dish, so a visit can lose its time to others and expire. `plan` lists those that have no room.
- **A planned time can be lost when the plan is made again,** even with nothing new submitted and nothing failing. Time that's saved may let in a target that sets sooner.
- **Giving a place back can lose two observations.** The one that the dish has just turned for makes way even if its own dates then have no time for a second turn. If the other's one more try fails too, both are lost.
- **A restart before the second scan loses that attempt's calibration,** however much of the gap is left. Its data is kept, and the observation is tried again from its start if it has attempts and time left.
- **Only the daemon's account can read the logs.** They have mode 600, so being in `socket_group` isn't enough.
- **There's no control group.** A recorder should leave descriptor 3 open, in all that it starts: it's the lock that keeps the next one waiting if this one can't be killed. One that has closed it can overlap the next, if its `stet-exec` watcher is killed or can't kill it.

## Changing the program

NOTES.md has the rules that must always hold, and the finest of the others. `.ci/run` proves the claims and runs the tests.

src/daemon.stet is the event loop. It has a request judged by src/admission.stet, and does what src/observer.stet says to do next. The observer gets its plan from src/planner.stet, which finds each observation's times through src/fitter.stet and src/search.stet. A module's tests are beside it, and those in src/scenes/ run the whole program on a simulated machine.
