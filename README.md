# startime

A Linux daemon that starts a radio telescope's recording commands when their targets are high enough. It puts a scan of a reference source before and after each observation, leaves time for the dish to turn, favors the targets that set soonest, and replans when a recorder fails.

## Running it

Build it with `stet build`, which writes tmp/main, and put that in your PATH as `startime`. parkes.json is a sample site whose commands only print and sleep.

    export STARTIME_SOCKET=dish.sock
    startime serve --site parkes.json --data data &

Once it says that it's listening:

    startime submit --name Vela --ra 08:35:20.6 --dec -45:10:35 --duration 30m -- sh -c 'sleep $STARTIME_SECONDS'
    startime plan        # the timetable, in UTC
    startime status      # every observation, and its state
    startime show 1      # each scan of one observation
    startime cancel 1

Positions are J2000. An observation is `waiting` or `running`, and ends as `calibrated`, `uncalibrated` (it has data, but not both scans), `failed` or `canceled`. SIGTERM stops the daemon, and the next one takes up what's left.

**Commands run as the daemon's user,** so give it an account of its own. Only that user and `socket_group` can connect. Everyone who can is trusted with that account, and may cancel anyone's observation.

## The site file

| Field | What it is |
|-|-|
| `place` | `latitude`, `longitude` (east) and `elevation_limit`, in degrees |
| `azimuth_degrees_per_minute`, `elevation_degrees_per_minute` | How fast each drive turns |
| `settle_seconds` | Added to every turn |
| `turn_command` | Optional. It points the dish before each scan, and leaves it tracking |
| `references` | The reference sources, each with a `name`, `ra` and `dec` |
| `reference_command`, `reference_seconds` | How one is scanned, and for how long |
| `allowed_gap_seconds` | The most that may pass from the first scan's end to the observation's start, and from its end to the second scan's start. The time between the two scans has no limit |
| `overrun_seconds` (10) | How late a recorder may end before it gets SIGTERM |
| `stop_seconds` (5) | How long after that it gets SIGKILL |
| `max_attempts` (3) | How many times an observation is tried. Each attempt has as many tries at its second scan, and is given up after as many failed turns to that |
| `retry_seconds` (60) | The pause before an observation is tried again, and the dish's rest after a failed turn |
| `socket_group` | Optional. The number of the group that may use the socket |

## Commands

A recorder should record for `$STARTIME_SECONDS`, and then exit with 0 and leave nothing running. If it exits with 0 before nine tenths of that time have passed, it has failed, and its outcome is `ended early`. That goes for the target and both reference scans, but not for a turn. Every command also gets these variables:

| Variable | Value |
|-|-|
| `STARTIME_ID`, `STARTIME_ATTEMPT` | The observation, and which attempt this is |
| `STARTIME_SCAN` | `before`, `target` or `after` |
| `STARTIME_NAME`, `STARTIME_RA`, `STARTIME_DEC` | The source |
| `STARTIME_START`, `STARTIME_AZIMUTH`, `STARTIME_ELEVATION` | When the scan begins, and where the source is then |

It runs in `recordings/ID-ATTEMPT/` under the data folder, where its output is logged. A reference scan that's repeated runs in a new, empty folder inside that one, with its log: `before-2`, `before-3` and so on, or `after-2` and so on. The highest number holds the latest try, and nothing is moved or removed. Leave `before.log` to the daemon: after a crash, that's how it knows that a first scan was tried. `observations/ID.json` has each observation's history.

## The socket

Send one line of JSON, and read one back. The `type` is `submit`, `status`, `plan`, `show` or `cancel`, and the last two take an `id`. src/protocol.stet has the replies.

    {"type":"submit","target":{"name":"Vela","ra":"08:35:20.6","dec":"-45:10:35"},"seconds":1800,"command":["record"]}
    {"type":"accepted","id":1}

## Limits

- **Turning is up to `turn_command`.** The dish is taken to have an azimuth and an elevation drive that move together, with no cable wrap and no blind spot overhead. A dish that has to unwind needs a slower azimuth rate in its site file.
- **A turn may begin before its source has risen,** so as to arrive at the rising. At the sample site the source may then be 2° under the limit, and the command has to allow for that. Nothing parks the dish after its last scan, and nothing here replaces its own limit switches.
- **There's no watchdog.** While the daemon is suspended or stuck on a disk, a recorder can overrun, and it has still succeeded if it exits with 0 and is known to have run for long enough. The next one waits for it.
- **A daemon that's held up counts only the time that it knows of.** That includes the second or two that it may take to plan a full queue. A recorder that ends meanwhile is taken to have ended within a second of when it was last seen, and the nine tenths go by the saved start and end. So a good recording can be called `ended early`, and one that's up to a second too short can pass. A gap may be up to a second longer than it's taken to be.
- **There's no control group.** A recorder should leave descriptor 3 open, in all that it starts: it's the lock that keeps the next one waiting if this one can't be killed. One that has closed it can overlap the next, if its `stet-exec` watcher is killed or can't kill it.

## What's proved

- **Above the limit.** Every scan, planned or started, lies wholly between a rising of its source and the next setting, with the time to overrun and to be stopped included. That's checked whenever a scan is made, and the check is proved to leave out no moment. The source is the one that's recorded, as seen from the site file's place. A recorder is launched only if the clock, read just before, isn't past its scan, and its SIGKILL is set for the scan's end at the latest. Working out the risings, settings and directions from a position is only tested, against published examples and a second method.
- **What was asked for.** A planned block has its request's target and length, between two scans of one of the site's reference sources, and its planned times keep both gaps. Scans move up when recorders keep good time, and that the gaps are kept then is only tested. Each recorder is given the source, length and command of its request, or the site's for a reference scan. Turning those into its arguments, variables and folder is only tested, and so are a repeated scan's new folder and the times that `plan` prints. No command starts for a canceled observation.
- **No overlap, and time to turn.** No plan has two scans that overlap, or too little time between them for both drives and for settling, at the site file's rates. Whatever the plan says, a recorder is started only once the last is known to have ended, a turn of its own has succeeded, and that time has passed since the turn began. After a turn that didn't lead to its recording, the next has time to come from anywhere above the horizon. A failed turn sets a rest of `retry_seconds`, and no turn begins while one is set. Keeping that rest to its end, noticing that a command has ended, and killing one that overruns are only tested, and so is starting afresh after a restart, an idle spell or a jump of the clock. Each command also holds a kernel lock, which is checked at every start.
- **Calibration.** An attempt is calibrated exactly when its recording and both of its reference scans succeeded, with each gap within the limit. No recording is filed as a success unless its start and end are at least nine tenths of its seconds apart, and one that lasts that long keeps the outcome of its command, unless it was being stopped. Each recording is filed under the observation, attempt and scan that it was started for, and is never changed afterward. A first scan that failed isn't filed. The daemon's replies to `status` and `show` have the state that follows from those, or `running` for the observation that has the dish. Measuring a command's times, sending the replies and printing them are only tested.
- **Order.** Within a plan, targets are given their times in the order that their passes end, apart from those that keep failing to start, and none is moved for a later one. That each gets the earliest time that's left, or any time at all, is only tested.
- **Saving.** An observation is reported as accepted or canceled only after that has been saved, and its JSON reads back unchanged. A new one never takes the id of one that the daemon has, and a running daemon forgets none. Finding and loading the files at a restart is only tested, and so are saving each scan's result and passing over ids that only have recordings left.

The proofs cover calls that return, so they don't rule out a panic. The rest is only tested: that observations get planned and run at all, retries of turns, scans and observations, stopping a canceled recorder, reading the clock, and the socket. The tests use simulated time with kills, power cuts, and disks that fail or hang, and the scripts in test/ use real processes and a full queue.
