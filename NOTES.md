# Notes

## Open questions
- **How does the restore ask for blocks?** SPEC.md doesn't say. Here it asks for every block from first to last, or for those in a list that the user gives. The list is read one line at a time, and the guesses never look ahead in it.
- **How does the tool learn the store's cluster size and limits?** HTTP has no way to ask, so the user gives them. The image's size comes from a HEAD request, because a first range couldn't be clipped to an end that isn't known yet. A store that refuses HEAD can't be used.
- **Does "merged ranges never overlap" forbid ever asking for a cluster twice?** With a bounded cache and a network that fails, it can't. Here no request overlaps one that's under way, or asks for a cluster that's in the cache. A cluster is asked for again only after it was evicted, or its request failed.

## Rules that must always hold
1. If the restore says that it's done, each block that I asked for is in the target, at its own offset, just as the image has it.
2. Every range request starts and ends on a cluster boundary, except that the last cluster stops at the image's end.
3. Ranges never overlap, and none is larger than the maximum request size.
4. A block that the restore is waiting for never queues behind a guess.
5. The store never gets more requests in one second than its limit, retries included.
6. The cache never holds more than I allowed.
