# Notes

## Rules that must always hold
1. If a restore says `Restored.`, my target's name leads to the file that it restored, and each block that I asked for is in that file, at its own offset, just as the image has it. The size and all of the blocks come from one version of the image, as far as the store's answers show, however many runs it took.
2. Runs that succeed give me the same target, whether the store answers HEAD or refuses it.
3. A restore that fails before it has one block for me leaves my target's contents as they were, and a refusal to resume leaves its record as it was too. An empty list, or an answer that isn't a range, never costs me the old contents, unless that answer is a HEAD's 200 or a probe's 416 that says that the image is empty.
4. The record never counts a byte that isn't safely on the disk in my target, wherever a run is cut off, and even if the disk fails. The exceptions are a record that can't be removed after a failed sync, as below, and README.md's limits on a target that's changed in another way.
5. Every range request starts and ends on a cluster boundary, except that the last cluster stops at the image's end. The probe always asks for a whole cluster, so it may reach past the end of an image that's smaller than one.
6. Ranges never overlap, and none is larger than the maximum request size. Once the store has refused a range as too large, it's sent no new one of more than half that size.
7. A block that the restore is waiting for never queues behind a guess.
8. The store never gets more requests in one second than its limit, retries included.
9. The cache never holds more than I allowed.

## Other rules
These are the ones that neither SPEC.md nor README.md gives.

### Requests
- That ranges never overlap means that no request overlaps one that's under way, or asks for a cluster that's in the cache. A cluster is asked for again only after it was evicted, or its request failed.
- Only this run's requests count toward the limit, and not those of other clients or of a run that has just ended. So `--resume` waits a second before its first request, even if it starts afresh.
- Guesses follow up to 32 interleaved runs of forward reads, and never look ahead in the list. Scattered or backward reads get one cluster for each request.
- Guesses are merged over a gap of up to a quarter of the maximum request size, and the gap is fetched too. A miss takes along the guesses that come right after it.
- If a guess for the needed cluster is under way, the restore waits for its whole answer, and other guesses may go meanwhile.
- Guesses leave one connection and one request of the rate limit free. So with `--rate 1` or `--connections 1`, they only travel with a miss.

### Failures
- A 408, 429, 500, 502, 503 or 504, a broken connection and 30 s of silence are retried. Any other status ends the restore, if it answers the probe, a miss that went alone, or a HEAD that no probe follows. Redirects aren't followed. A guess that fails is dropped.
- A miss, the HEAD request and the probe are each tried up to 10 times, with waits that double from 250 ms to 30 s. Each wait is reported on standard error. After an error, or after being throttled three times, a miss asks for its one cluster alone.
- A 429 or a 503 pauses every request, for as long as Retry-After says (up to a day), or else for at least a second.
- If two overlapping ranges each make their miss go alone, the later one is taken to hold a bad cluster. Requests then take at most half of what's left of it, until its last cluster has come or another fails there. One such failure changes nothing for later requests, and a range that's refused as too large doesn't count.
- A lowered maximum request size is a whole number of clusters, rounded down, and guesses then go as if `--max-request` had given it. The message gives the status and the new size. The refused request, whether a miss or a guess, is otherwise treated like any that fails.

### Answers
- A range has to come as a 206, or as a 200 if it's the whole image. Any other 2xx means that the store doesn't serve ranges.
- The restore fails if the image's size or version changes. If the answer to HEAD or to the probe gives no version, the first range that has one sets it. Versions are compared byte for byte, and needn't be UTF-8.
- A refused HEAD gets no message.
- A 200 for the probe is the whole image if its Content-Length is at most one cluster, and its Content-Range gives just those bytes and that total. The body of any other 200 isn't read.

### The target
- It's a regular file, and ends up with the image's size. A missing one is created once the store has given that size.
- With no list, the first block is the image's first `--block-size` bytes. In a resumed run, it's the first block that isn't all recorded. An empty image has no block to wait for, so the target is replaced at the end, and a crash or a disk error just then can lose what it held.
- A second restore to a target that's being written is refused.
- A target that's also the block list, standard output or standard error is refused, under any name. So the image can't be sent to /dev/stdout.
- A run whose target is moved or replaced exits with 3, whatever else went wrong. The old file keeps what was written to it, or its old contents if the first block hadn't come.

### The block list
- Blank lines are skipped.
- An empty list is refused even if the image is empty too. On standard input or a pipe, that's found where a wrong first line would be, so a missing target has been created by then.
- A list that's a folder, a named file that's empty, or its earliest malformed or backward line, is reported before any request. Otherwise that file's earliest line past the image's end is reported before any range but the probe. The file is read again as it's restored, so it mustn't change meanwhile.

### The record
- If its name holds anything but an undamaged record, even a link to one, the run exits with 3 and names it. That comes before the list is read or any request is sent.
- It's saved before the target's first write, every three seconds while there are new blocks, and when a run fails. A run that can't sync its blocks then exits with 3, whatever else went wrong.
- A run that starts afresh discards an earlier record just before the target's old contents, and exits with 3 if it can't. If it then fails with the target unchanged, it puts the record back. A crash just then leaves the old contents with no record.
- A run whose target was moved or replaced removes it, even if another restore has saved it since.
- If it can't be removed after a success, the run says so, unless it has already warned about the record, and still exits with 0.
- If the cut after a failed sync drops recorded blocks, which may be an earlier run's, the record is removed until the cut is made. So a kill or a second failure just then leaves no record. If the record can't be removed, the target is cut anyway. The record then counts too much, but a resume is refused as too short, which keeps rule 1.

### Resuming
- A resumed run says how many bytes are already restored. It skips those as if they weren't asked for, though guesses may cover them.
- A resumed run with no list first drops what lies past the last recorded byte, all of which it restores again.
- A resume is refused for the first reason in README.md's list that applies, and only the last needs a request. URLs are compared as they're spelled.
- If the answer to HEAD leaves out the recorded version's header, the first range is held to it. A probe is held to it like any range.
- A message names `--resume` if it refuses a target that isn't empty and has a record, or if the run wrote blocks and can be resumed. One can't be if it has no record or no version, if it saw that the image had changed, or if the target was moved or replaced.
