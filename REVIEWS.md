# Reviews

## 2027-01-07, after `--above`

Two bugs, both at the edge of what fits. Nothing was seen that overlapped, lost saved data, panicked, or was planned too low.

### Bugs

**1. A request is accepted and planned, and then expires on an empty dish without being tried.** At the sample site, on 2027-01-07 at about 16:00 UTC:

    startime submit --name x --ra 12:00:00 --dec -80:00:00 --duration 3610s --above 42.7 \
      --from 2027-02-03T00:00:00Z --until 2027-02-06T00:00:00Z -- record

- Right answer: a refusal, since the target doesn't stay that high for that long in those dates (README.md, "Choosing the elevation"). Or else, once accepted, it's observed, since nothing else wants the dish.
- What it did: it's accepted, and `plan` has it on target at 16:43:27 on 3 February. From 26 January, `plan` says "No room yet". On 6 February it's `expired`, with 0 attempts and no setback. Without `--until`, it's still `waiting` then, and unplanned. The built program gave the acceptance and the plan. The rest is from the real `main` in a simulation, with its clock moved a day at a time.
- The same request `--from 2027-02-05T00:00:00Z`, which only narrows its dates, is refused at once: "the target doesn't stay above 42.7 degrees for that long".
- It takes a recording that nearly fills a pass near the top of its target's path. Here the pass had 5 seconds to spare when it was accepted. 14:00:00 -88:00:00 for 9741s with `--above 34.7` and dates 27 days ahead had 10, and expired too.

**2. Without `--above`, a request that fits an empty dish can be refused, or start minutes after `from`.** Take the sample site, with one reference source, at 06:00:00 -33:00:00, which passes overhead:

    startime submit --name Vela --ra 08:35:20.6 --dec -45:10:35 --duration 10m \
      --from 2027-03-01T09:35:00Z --until 2027-03-01T09:47:00Z -- record

- Right answer: it's accepted, and on target at 09:35:00. The stricter request with `--above 55` gets just that, so the dish can do it.
- What it did: "it couldn't be observed within its dates, even on an empty dish", and the same with `--above 30`. Without `--until`, it's on target at 09:37:51. For 06:43:00 -33:00:00 from 09:34:00, it's 5 min 45 s late.
- The unchanged sample site has a smaller case, with no dates. On 2027-01-07, 09:59:00 +16:00:00 for 17168s to 17171s is refused with "no reference source can be scanned within the allowed gap on both sides of it". With `--above 30.2501`, or with `--from 2027-01-01T00:00:00Z`, each is accepted, with Hydra A.

### For the owner to decide

- **Should a target start as its pass begins, even if the observation then ends later?** README.md says that it does on a free dish, but NOTES.md picks the reference source that finishes soonest, and that rule wins. At the sample site, 16:49:00 -66:09:43 for 30m, `--from 2027-03-01T00:00:00Z --above 47.4`, is on target at 17:25:43. Its pass begins at 17:20:38, which 3C 273 would allow, ending 14 seconds later. Of 3,998 drawn requests, 9 were over 20 seconds late in this way.
- **Should a planned time be kept?** When recordings end on time, the seconds saved can let in a target that sets sooner and had no room before. One that `plan` had listed then loses its only pass and expires, with nothing new submitted and no failure. That befell 12 of 27,967 planned observations, on simulated days crowded with brief passes.
- **Should data count as calibrated if it overran while the daemon was suspended?** README.md names this gap. With the daemon under SIGSTOP for 13 seconds, a 3-second recorder ran for 14, and `show` has it as 3 seconds long and `calibrated`. Its end could be under its `--above` or past its `until`. The other way round, a suspension made a good recording `ended early`, which cost it an attempt.

### What was tried

- About 35,000 drawn requests on the built daemon, at the sample site and at 200 drawn ones. Planned heights and starts were compared with separate astronomy, and each answer at the drawn sites with that for a lower `--above` or none.
- 1,500 simulated days of up to 41 observations with brief passes, comparing the plan with what was run. Full queues near the zenith and the pole, with short gaps: no request took over 0.2 seconds.
- Odd values of `--above`, dates and intervals, at the command line and on the socket. 300 callers at once, and a restart with 388 waiting.
- Real recorders that are missing, hang, stop themselves, leave children, flood their log, remove their folder, cancel themselves or lose their watcher. A kill before a pass and during a recording, SIGTERM in a second scan, a file cut short, a removed folder, and a data folder that's a link.
