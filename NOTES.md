# Notes

## Open questions
- **Which management API?** SPEC.md names none, so this program defines a small one. A vendor's
  system needs a gateway that offers it, or a new src/api.stet.
- **May a rollback overfill a port?** If the old port is already over its capacity, a failed move
  can't both go back and keep to the capacity. The capacity wins, and the terminal is reported as
  stranded.

## Rules that must always hold
1. A terminal is never activated on its new port before the old port has confirmed its deactivation,
   and is never active on two ports.
2. An identifier that we assign is unique within its port, and lies in the port's range.
3. We never fill a port beyond its split capacity.
4. A move that fails after deactivation ends with the terminal back on its old port, or reported as
   stranded. No subscriber is left without service in silence.
5. Running the same command again is safe, even after a crash: a finished move isn't repeated, and
   an interrupted one isn't forgotten.
6. We stay under the API's rate limit, and wait when it asks us to.
