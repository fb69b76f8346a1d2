# Notes

## Open questions
- **Who corrects the source?** The spec doesn't say. A source slice is never in a plan, since it has no inputs. It's untrusted from when it's marked, and confirming the plan says that it has been corrected.
- **Does a correction during a rebuild need confirming?** It changes the cost, so here it does. Its slices are stale at once, and no batch is offered until the new plan is confirmed or the mark is taken back.
- **What does a running total read?** Here it reads its own previous slice, so it's rebuilt one slice at a time. A table that adds up its input from the start each time is declared with a window of `all`.
- **Is an affected slice in the plan if it has itself expired?** Here it is, since the plan is "exactly" the affected slices. Rebuilding it brings it back.
- **Who may connect?** The spec names no accounts, so there's no sign-in, and the server listens only on the loopback address.

## Rules that must always hold
1. The plan has every slice whose declared inputs are affected, and no other.
2. I'm never offered a slice before all of its inputs are sound, and none of them has expired.
3. A new correction makes the finished slices that it affects stale again, and a batch that was already out can't make them trusted.
4. A figure that I'm told to trust wasn't built from one that I can't trust.
5. Nothing is offered until I've confirmed the very plan that I saw, or while the rebuild is paused.
6. No slice is out in two batches at once.
7. What the server has answered with OK survives a crash.
