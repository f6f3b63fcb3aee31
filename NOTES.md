# Notes

## Open questions
- **What does "the allowed gap" measure?** Here it's the time from the end of the first reference scan to the start of the observation, and again from the observation's end to the start of the second scan. It doesn't limit the time between the two scans, so a long observation isn't split.
- **What turns the dish?** The spec only says to allow time for it. Here the operator may name a command, which is run when each turn should begin.
- **Can the dish always turn the short way round?** It's taken to have an azimuth and an elevation drive that move together, with no cable wrap and no blind spot overhead. A dish that has to unwind needs a slower azimuth rate in its site file.
- **Whose rights does a recording command have?** The daemon's. So everyone who may use the socket is trusted with that account, and may cancel anyone's observation.

## Rules that must always hold
1. An observation is scheduled, and a recording is started, only if its source stays above the limit throughout.
2. Two recordings never overlap, even across a crash of the daemon.
3. The dish always gets its turning time between two recordings.
4. Data counts as calibrated only when both of its reference scans succeeded within the allowed gap.
5. A target never loses its place to one that sets later.
6. An observation that was accepted isn't forgotten, and a recorder that fails doesn't hold up the others.
