# Notes

## Rules that must always hold
1. A recording is planned or started only if its source stays above the dish's limit throughout. A target also stays within its dates, and as high as its request asked, even after a restart. All of that includes the time to overrun and be stopped.
2. Two recordings never overlap, even across a crash of the daemon.
3. The dish always gets its turning time between two recordings. After a failed turn, that's the time for the longest turn.
4. Data counts as calibrated only when both of its reference scans succeeded within the allowed gap, and each of its three recorders ran for at least nine tenths of its time, going by its saved start and end. A shorter recording that an earlier version saved keeps its outcome.
5. Neither dates nor a swap of sources or places ever costs a recording its height, its turning time or its allowed gaps.
6. In the plan, a target doesn't lose its place to one that sets later, unless it keeps failing to start, or the other is on its last day and it isn't. It counts as setting at `until`, or as it sinks through its `--above`, if that's sooner. Its `--above` changes no other passes, even those of another observation of the same target.
7. A request that fits an empty dish, with README.md's margin to spare, isn't refused for lack of room. If nothing fails, a lone one that's accepted is observed.
8. An observation that was accepted isn't forgotten. A series is accepted whole or not at all, even across a crash, and each visit exists exactly once.
9. An observation that can never start, or whose recorder fails, doesn't hold up the others.
10. An observation that has ended because its `until` passed is never run again, whatever the clock says later.
11. A repeated reference scan never starts among the files of an earlier one.

## Other rules
These are the ones that neither SPEC.md nor README.md gives.

### Requests
- A recording may last from 1 second to 24 hours, and a message may have 64 KiB.
- A command's program has to be an absolute path or a name in the daemon's PATH. There's no shell.
- The 1,000 that may be waiting include the one that's running, if it has attempts left.
- The 0.05° by which a source has to clear its limit covers what the astronomy leaves out, and a clock that's two seconds off. So `--above` 89.95 or more is always refused.
- An `--above` that's under the dish's limit is accepted, saved and shown. If such a target is high enough for its request but not for the dish, the refusal names the dish's limit.
- A request that's refused for the margin gets the same reason as one that doesn't fit at all. The margin isn't asked of one that's already accepted.
- A series whose first visit's dates have already passed is refused. A `--times` outside 2 to 1,000, or an `--every` under a second, is bad usage.
- `show` gives dates to the second, though any fraction counts.

### The plan
- Targets that set together go in the order they were submitted. One that never sets gets the time that the others leave, and the plan covers its first 48 hours.
- What has no room in the plan keeps waiting, even if its dates have no room left, until its `until` has passed.
- The plan is made again when an observation's last day begins. One that has no `until` has no last day.
- An observation has the dish from the start of its first turn, and a more urgent one doesn't interrupt it, unless that turn gives it its place back.
- A target is planned to be over a tenth of a second before `until`, since no recorder starts on the very microsecond. So dates that are exactly as long as the recording and its time to overrun and be stopped are refused.
- Each observation has two scans of its own, of one reference source.
- A first scan is as late as it can be without delaying its target. If its source is about to set, it's planned to end a second before that, and the dish then waits on the target.
- If a recorder succeeds before its time is up, the next scan moves up. But the target waits for its planned time if moving up would break the second gap, as when the reference source has yet to rise again.

### Turning
- Turning time counts from when the turning command really started.
- After a start, an idle spell, or a turn that failed or was given up, the dish could be anywhere, so it's given time for the longest turn. That includes a daemon that's held up for over 10 seconds between a scan and the next turn.
- A turn fails if it would make the first scan over a minute late, or break a gap.
- A cancel or a stop doesn't wait for the dish's rest after a failed turn, but the next observation's turn does.

### Attempts and retries
- An attempt counts once its first reference scan has succeeded, even if a restart or a jump of the clock then spoils it. An attempt is never resumed. Failures before that point are retried without limit.
- A command that's held up until it would be due for SIGTERM isn't started, and counts as failed.
- If the target's recorder fails, the second scan is skipped, and the observation is planned again from its start. So it is after a failed turn to the first scan or the target.
- A failed second scan is repeated while the gap allows. If no try succeeds, the whole observation is tried again, and the earlier data is kept.
- A failed turn to the second scan is tried again after the dish's rest, and the observation keeps the dish and stays `running`. The attempt is given up as soon as the scan couldn't start within the gap with its source up. These turns don't use up the scan's own tries.
- A reference scan is a repeat if one has failed in its place, even by not starting, and a first scan also is if `before.log` is already in the attempt's folder. A failed turn isn't a try. A repeat's number is above every one that's taken, so a stray `before-7` makes the next `before-8`.
- If the clock jumps by over a quarter of a second, or the machine sleeps, the running observation is stopped and everything is planned again.

### Failing to start
- An observation goes further behind after each `max_attempts` of its failures to start.
- It's behind "for failed turns alone" if all of those failures were turns. One failed first scan, or one jump of the clock in its turn or scan, rules that out. If its one more try fails, it's behind again at once.
- The observation that the dish has just turned for makes way only if the one with its place back chooses before it, and would take some of its time. That's no setback or failure of its own.
- A cancel, a stop or a jump of the clock isn't a failure of the reference source, and nor is a failed second scan. A source's failures still count if it has worked since.
- A source that has failed an observation less is looked for only in the same pass of its target, though in any free time there.

### Files
- If a request can't be saved, it's refused. If a scan's result or an expiry can't be saved, the daemon exits with 1, and so does one that finds a damaged file when it starts.
- `cancel --later` is reported only once all of it is saved. If the disk fails or the daemon dies before that, some of the visits may be canceled at the next start, and repeating it cancels the rest.
- An observation whose file is removed while no daemon runs is forgotten. Its id isn't given again while it has a folder of recordings.
- The data folder may be a link, but nothing in it may lead out of it. The daemon won't start if `recordings` does.
- The site file is read only at the start. An observation keeps the `max_attempts` that it was submitted under, and an attempt keeps its allowed gap.
