# Notes

## Open questions
- Should an observation make way for one more try of another, even if its own dates then have no time for a second turn? The ticket says that it makes way, so it does. If that try fails too, both are lost. The one that makes way is always the one that would have chosen later.

## Rules that must always hold
1. An observation is scheduled, and a recording is started, only if its source stays above the limit throughout. That includes the time to stop a recorder that overruns.
2. Two recordings never overlap, even across a crash of the daemon.
3. The dish always gets its turning time between two recordings. After a failed turn, that's the time for the longest turn.
4. Data counts as calibrated only when both of its reference scans succeeded within the allowed gap.
5. In the plan, a target doesn't lose its place to one that sets later, unless it keeps failing to start, or the other is on its last day and it isn't. A pass ends when its target sinks through its `--above`, if it has one, and counts as setting at `until`, if that's sooner.
6. An observation that was accepted isn't forgotten, and a recorder that fails doesn't hold up the others.
7. Data is calibrated only if each of its three recorders ran for at least nine tenths of its time, going by its saved start and end. Recordings that were saved before this rule keep their outcomes.
8. A repeated reference scan never starts among the files of an earlier one.
9. A target is never planned or recorded outside its dates. That includes its time to overrun and be stopped.
10. A series is accepted whole or not at all, even across a crash, and each visit exists exactly once.
11. Dates never cost an observation its height above the limit, its turning time or its allowed gaps.
12. An observation that has ended because its `until` passed is never run again, whatever the clock says later.
13. A target is never planned or recorded lower than its request asked, even after a restart. That includes its time to overrun and be stopped.
14. One observation's `--above` never changes the passes of another, even of the same target, or those of a reference source.
15. An observation that can never start doesn't keep the others from starting.
16. Swapping sources or places never costs a recording its height, its turning time or its allowed gaps.
17. A request that fits an empty dish, with README.md's margin to spare, isn't refused for lack of room. If nothing fails, a lone one that's accepted is observed.

## Other rules
- A source has to be 0.05° above the limit, and a target as far above its `--above`. That covers what the astronomy leaves out, and a clock that's two seconds off. So `--above` 89.95 or more is always refused.
- An `--above` that's under the dish's limit is accepted, saved and shown, but the limit still holds (rule 1). If such a target is high enough for its request but not for the dish, the refusal names the dish's limit.
- Once the dish begins to turn for an observation, a more urgent one doesn't interrupt it, unless that turn gives it its place back.
- Targets that set together go in the order they were submitted. One that never sets gets the time that the others leave.
- The plan covers each target's first two passes in what's left of its dates, or the first 48 hours if it never sets. What has no room there keeps waiting, even if its dates have no room left, until its `until` has passed.
- A target is planned to be over a tenth of a second before `until`, since no recorder starts on the very microsecond. So dates that are exactly as long as the recording and its time to overrun and be stopped are refused.
- The plan is made again when an observation's last day begins. One that has no `until` has no last day.
- Each observation has two scans of its own, of one reference source. One that has failed it less is looked for only in the same pass of its target, though in any free time there.
- A cancel, a stop or a jump of the clock isn't a failure of the source, and nor is a failed second scan. The counts last until a restart, even if the source has worked since.
- After a start, an idle spell, or a turn that failed or was given up, the dish could be anywhere, so it's given time for the longest turn. That includes a daemon that's held up for over 10 seconds between a scan and the next turn.
- A request that's refused for the margin gets the same reason as one that doesn't fit at all. That margin isn't asked of one that's already accepted, so it doesn't move any planned time.
- A request is refused if over 1,000 would be waiting, counting the one that's running if it has attempts left. It may last from 1 second to 24 hours, and its message may have 64 KiB.
- `show` gives dates to the second, though any fraction counts.
- A series whose first visit's dates have already passed is refused, like any visit that couldn't be observed. A `--times` outside 2 to 1,000, or an `--every` under a second, is bad usage.
- `cancel --later` is reported only once all of it is saved. If the disk fails or the daemon dies before that, some of the visits may be canceled at the next start, and repeating it cancels the rest.
- A command's program has to be an absolute path or a name in the daemon's PATH. There's no shell.
- A command that's held up until it would be due for SIGTERM isn't started, and counts as failed.
- If a recorder succeeds before its time is up, the next scan moves up. But the target waits for its planned time if moving up would break the second gap, as when the reference source has yet to rise again.
- A first scan is as late as it can be without delaying its target. If its source is about to set, it's planned to end a second before that, and the dish then waits on the target.
- If the target's recorder fails, the second scan is skipped, and the observation is planned again from its start.
- A failed second scan is repeated while the gap allows, up to `max_attempts` scans in all. If none succeeds, the whole observation is tried again, and the earlier data is kept.
- A reference scan is a repeat if one has failed in its place, even by not starting, and a first scan also is if `before.log` is already in the attempt's folder. A failed turn isn't a try. A repeat's number is above every one that's taken, so a stray `before-7` makes the next `before-8`.
- An attempt counts once its first reference scan has succeeded, even if a restart or a jump of the clock then spoils it. An attempt is never resumed.
- Failures before that point are retried without limit. After each `max_attempts` of them, the observation goes behind the others, until any first scan succeeds.
- An observation is behind "for failed turns alone" if all of those failures were turns. One failed first scan, or one jump of the clock in its turn or scan, rules that out. If its one more try fails, it's behind again at once.
- The observation that the dish has just turned for makes way only if the one with its place back chooses before it, and would take some of its time. That's no setback or failure of its own.
- Turning time counts from when the turning command really started.
- A failed turn rests the whole dish for `retry_seconds`. A turn fails if it would make the first scan over a minute late, or break a gap.
- A failed turn to the second scan is tried again after that rest, and the observation keeps the dish and stays `running`. The attempt is given up once `max_attempts` of these turns have failed in it, or as soon as the scan couldn't start within the gap with its source up. They don't use up the scan's own tries. Any other failed turn has the observation planned again.
- A cancel or a stop doesn't wait for the rest, but the next observation's turn does.
- If the clock jumps by over a quarter of a second, or the machine sleeps, the running observation is stopped and everything is planned again.
- If a request can't be saved, it's refused. If a scan's result or an expiry can't be saved, the daemon exits with 1, and so does one that finds a damaged file when it starts.
- An observation whose file is removed while no daemon runs is forgotten. Its id isn't given again while it has a folder of recordings.
- The data folder may be a link, but nothing in it may lead out of it. The daemon won't start if `recordings` does.
- The site file is read only at the start. An observation keeps the `max_attempts` that it was submitted under, and an attempt keeps its allowed gap.
