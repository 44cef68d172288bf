# Notes

## Open questions about the spec
- **What is a "measured floor"?** Taken as the helper's slowest measured response, since that is
  the safest reading. The map can ask for a percentile instead.
- **What if a pinned timeout is already below its floor?** Two rules collide, so the command
  reports that the settings can't fit, and changes nothing.
- **May a timeout go up?** Taken as yes, since each caller has to wait long enough. A caller that
  gives up too early is raised if there's room, before its helpers are trimmed.
- **If one call chain can't fit, should the others still be rewritten?** Taken as no.

## Rules that must always hold
1. No caller gives up while the work beneath it, with all its retries and pauses, may still be
   running, and checkout meets its deadline.
2. No timeout is left below its measured floor.
3. A pinned value stays as it is.
4. Retries are never added, and none is taken away if trimming spare time is enough.
5. Settings that already fit don't change.
6. I'm told that it can't fit only when no settings could, and then no file is touched.
7. Nothing in my files changes but the timeouts and retry counts.
