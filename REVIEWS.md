# Reviews

The bugs in both reviews of 2027-01-07 have been fixed, and README.md has the owner's answer to each question.

## 2027-01-07, a second look

One more bug, in long recordings. This looked where the review below didn't, and didn't try its two bugs again.

### Bug

**A long recording that fits an empty dish is refused, or planned hours late.** At the unchanged sample site, on 2027-01-07:

    startime submit --name x --ra 02:00:00 --dec -88:00:00 --duration 13h \
      --from 2027-03-01T13:35:00Z --until 2027-03-02T12:00:00Z -- record

- Right answer: it's accepted, and on target at 13:35:00, since README.md refuses only what couldn't be observed on an empty dish. 0407-658 can be scanned at 13:24:00, and again at 02:37:00 on 2 March. Those gaps are 540 and 120 seconds of the 600 allowed, and both have time for the turn.
- What it did: "it couldn't be observed within its dates, even on an empty dish". Without `--until`, it's on target at 04:08:26 on 2 March, 14½ hours late. From 13:30:00 it's on time.
- It needs no dates. `--ra 16:38:00 --dec -76:35:00 --duration 12h` is refused with "no reference source can be scanned within the allowed gap on both sides of it". Yet on 8 January, 0407-658 can be scanned at 16:55:15, the target from 17:06:35, and 0407-658 again at 05:09:00, with gaps of 560 and 145 seconds. With `--ra 16:30:00` it's accepted.
- Both of these timetables pass `check` in test/full_queue.py, which has its own astronomy.
- It's rare. Of 50,354 drawn requests at the sample site, 42 were wrongly refused, and 63 ended over a minute later than they could have. Those that I looked at lasted 12 hours or more, and their `from` or rising came a few minutes after a reference source had set. It's commoner with a longer `allowed_gap_seconds`.

### For the owner to decide

Each of these follows a rule in NOTES.md or README.md, and can cost an astronomer an observation.

- **Should a fault of the dish count against the most urgent observation?** At the sample site, I submitted Vela for 30m until two hours ahead, and then 02:00:00 -88:00:00 for 4h with no dates. `plan` had room for both. The turning command failed for the first 150 seconds, whatever the source. After three failed turns Vela went behind, and the other took the dish until over two hours past Vela's `until`, leaving it with 0 attempts.
- **Should another reference source be tried when one keeps failing?** On a fast site with two sources that never set, the scan of one always failed. An observation tried that one 25 times, never tried the other, and expired. With only the other listed, it's calibrated. Such failures also take time from others, though rule 6 says that they don't: on a simulated night at the sample site, with 0407-658 failing, 59 failed scans kept an observation that uses Hydra A from being made that night.
- **Should a restart just after a good recording lose its calibration?** I stopped the daemon during the turn to the second scan, and started it at once, with nearly all of the gap left. No second scan was made, and with no time left for another attempt, it ended `uncalibrated`. A change to the site file needs such a restart.
- **Should those in `socket_group` be able to read their recorder's log?** Every log has mode 600, whatever the umask, so only the daemon's account can. README.md doesn't say so.

### What was tried

- 121,563 drawn requests of up to 24 hours on the built daemon, each compared with a separate search of every start, five seconds apart. They used the sample site, and it with other gaps and fewer reference sources.
- 12 daemons for 400 seconds each, with 222 kills and stops at drawn moments, among cancels, series, failing turns, and real recorders that fail or hang. By the recorders' own times, none overlapped, met an earlier try's files or started after a cancel, and no data was wrongly called calibrated.
- 3,000 simulated queues in which turns take their full time, and recorders end up to 10 seconds late, or as early. All 69,214 observations were calibrated at their first try.
- Up to 32 callers asking without a pause, while a recorder overran and during SIGTERM: neither stop was late. Full queues with up to 500 reference sources, and on slow dishes, and a history of 100,000 observations: nothing took over 1.2 seconds.
- Misspelled fields on the socket and in the site file, odd times and lengths, and arguments that aren't UTF-8. A recorder's variables, descriptors and signals, `nohup`, and a file in the socket's place.

## 2027-01-07, after `--above`

Two bugs, both at the edge of what fits. Nothing was seen that overlapped, lost saved data, panicked, or was planned too low.

### Bugs

**1. A request is accepted and planned, and then expires on an empty dish without being tried.** At the sample site, on 2027-01-07 at about 16:00 UTC:

    startime submit --name x --ra 12:00:00 --dec -80:00:00 --duration 3610s --above 42.7 \
      --from 2027-02-03T00:00:00Z --until 2027-02-06T00:00:00Z -- record

- Right answer: a refusal, since the target doesn't stay that high for that long in those dates (README.md, "Choosing the elevation"). Or else, once accepted, it's observed, since nothing else wants the dish.
- What it did: it's accepted, and `plan` has it on target at 16:43:27 on 3 February. From 26 January, `plan` says "No room yet". On 6 February it's `expired`, with 0 attempts and no setback. Without `--until`, it's still `waiting` then, and unplanned. The built program gave the acceptance and the plan. The rest is from the real `main` in a simulation, with its clock moved a day at a time.
- The same request `--from 2027-02-05T00:00:00Z`, which only narrows its dates, is refused at once: "the target doesn't stay above 42.7 degrees for that long".
- It takes a recording that nearly fills a pass near the top of its target's path. Here the pass had 5 seconds to spare when it was accepted. 14:00:00 -88:00:00 for 9741s with `--above 34.7` and dates 27 days ahead had 10, and expired too.

**2. Without `--above`, a request that fits an empty dish can be refused, or start minutes after `from`.** Take the sample site, with one reference source, at 06:00:00 -33:00:00, which passes overhead:

    startime submit --name Vela --ra 08:35:20.6 --dec -45:10:35 --duration 10m \
      --from 2027-03-01T09:35:00Z --until 2027-03-01T09:47:00Z -- record

- Right answer: it's accepted, and on target at 09:35:00. The stricter request with `--above 55` gets just that, so the dish can do it.
- What it did: "it couldn't be observed within its dates, even on an empty dish", and the same with `--above 30`. Without `--until`, it's on target at 09:37:51. For 06:43:00 -33:00:00 from 09:34:00, it's 5 min 45 s late.
- The unchanged sample site has a smaller case, with no dates. On 2027-01-07, 09:59:00 +16:00:00 for 17168s to 17171s is refused with "no reference source can be scanned within the allowed gap on both sides of it". With `--above 30.2501`, or with `--from 2027-01-01T00:00:00Z`, each is accepted, with Hydra A.

### For the owner to decide

- **Should a target start as its pass begins, even if the observation then ends later?** README.md says that it does on a free dish, but NOTES.md picks the reference source that finishes soonest, and that rule wins. At the sample site, 16:49:00 -66:09:43 for 30m, `--from 2027-03-01T00:00:00Z --above 47.4`, is on target at 17:25:43. Its pass begins at 17:20:38, which 3C 273 would allow, ending 14 seconds later. Of 3,998 drawn requests, 9 were over 20 seconds late in this way.
- **Should a planned time be kept?** When recordings end on time, the seconds saved can let in a target that sets sooner and had no room before. One that `plan` had listed then loses its only pass and expires, with nothing new submitted and no failure. That befell 12 of 27,967 planned observations, on simulated days crowded with brief passes.
- **Should data count as calibrated if it overran while the daemon was suspended?** README.md names this gap. With the daemon under SIGSTOP for 13 seconds, a 3-second recorder ran for 14, and `show` has it as 3 seconds long and `calibrated`. Its end could be under its `--above` or past its `until`. The other way round, a suspension made a good recording `ended early`, which cost it an attempt.

### What was tried

- About 35,000 drawn requests on the built daemon, at the sample site and at 200 drawn ones. Planned heights and starts were compared with separate astronomy, and each answer at the drawn sites with that for a lower `--above` or none.
- 1,500 simulated days of up to 41 observations with brief passes, comparing the plan with what was run. Full queues near the zenith and the pole, with short gaps: no request took over 0.2 seconds.
- Odd values of `--above`, dates and intervals, at the command line and on the socket. 300 callers at once, and a restart with 388 waiting.
- Real recorders that are missing, hang, stop themselves, leave children, flood their log, remove their folder, cancel themselves or lose their watcher. A kill before a pass and during a recording, SIGTERM in a second scan, a file cut short, a removed folder, and a data folder that's a link.
