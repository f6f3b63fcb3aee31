# startime

A daemon that starts a radio telescope's recording commands when their targets are high enough. It's being built from SPEC.md.
