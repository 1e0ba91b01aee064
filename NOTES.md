# Notes

## Rules that must always hold
1. If a restore says `Restored.`, my target's name leads to the file that it restored, and each block that I asked for is in that file, at its own offset, just as the image has it. The size and all of the blocks come from one version of the image, as far as the store's answers show, however many runs it took.
2. Runs that succeed give me the same target, whether the store answers HEAD or refuses it.
3. A restore that fails before it has one block for me leaves my target's contents as they were, and a refusal to resume leaves its record as it was too. An empty list, or an answer that isn't a range, never costs me the old contents, unless that answer is a HEAD's 200 or a probe's 416 that says that the image is empty.
4. The record never counts a byte that isn't safely on the disk in my target, wherever a run is cut off, and even if the disk fails. The exceptions are a record that can't be removed after a failed sync, as below, and README.md's limits on a target that's changed in another way.
5. Every range request starts and ends on a cluster boundary, except that the last cluster stops at the image's end. The probe always asks for a whole cluster, so it may reach past the end of an image that's smaller than one.
6. Ranges never overlap, and none is larger than the maximum request size. Once the store has refused a range as too large, it's sent no new one of more than half that size.
7. A block that the restore is waiting for never queues behind a guess.
8. The store never gets more requests in one second than its limit, retries included.
9. The cache never holds more than I allowed.

## Other rules
- The restore asks for every block from first to last, or for those in a list that the user gives. It takes the list one line at a time, and the guesses never look ahead in it.
- The user gives the store's cluster size and limits. The image's size comes from a HEAD request, or from a probe if the store refuses that.
- That ranges never overlap means that no request overlaps one that's under way, or asks for a cluster that's in the cache. A cluster is asked for again only after it was evicted, or its request failed.
- A block isn't a demand miss if a guess for it is under way. The restore waits for the guess's whole answer, and other guesses may go meanwhile. If the guess fails, the block becomes a miss.
- Only this run's requests count toward the limit, and not those of other clients or of a run that has just ended. So `--resume` waits a second before its first request, even if it starts afresh. A request that times out counts until a second after it's given up on, though the network could deliver it later still.
- Only silence is timed. An answer that drips in holds up the restore for as long as it lasts, with no message, even if it's a guess or a page that explains an error.
- A pause starts once the whole of a 429 or 503 has come, and a lower size once the whole of its refusal has. If the body lags, other requests go meanwhile, within the rate.
- Guesses follow up to 32 interleaved runs of forward reads. Scattered or backward reads get one cluster for each request.
- Guesses are merged over a gap of up to a quarter of the maximum request size, and the gap is fetched too.
- A demand miss takes along the guesses that come right after it, in the same request.
- Guesses leave one connection and one request of the rate limit free. So with `--rate 1` or `--connections 1`, they only travel with a miss.
- A guess that fails is dropped, and doesn't fail the restore, even if it went with a miss.
- A miss, the HEAD request or the probe is tried up to 10 times, with waits that double from 250 ms to 30 s. Each wait is reported on standard error. After an error, or after being throttled three times, a miss asks for its one cluster alone.
- If two overlapping ranges each make their miss go alone, the later one is taken to hold a bad cluster. Requests then take at most half of what's left of it, until its last cluster has come or another fails there. One such failure changes nothing for later requests, and a range that's refused as too large doesn't count.
- A 429 or a 503 pauses every request, for as long as Retry-After says (up to a day), or else for at least a second.
- A 408, 500, 502 or 504, a broken connection and 30 s of silence are retried. Any other status ends the restore, if it answers the HEAD request (but see below for 403, 405 and 501), the probe or a miss that went alone. Redirects aren't followed.
- A 400, 413 or 416 for a range of more than one cluster, whether a miss or a guess, means that it was too large. The maximum request size becomes half as many clusters, rounded down, if that's lower, and guesses then go as if `--max-request` had given that size. One line on standard error gives the status and the new size. The refused request is otherwise treated like any that fails.
- A range has to come as a 206, or as a 200 if it's the whole image, and either has to have that range in its Content-Range. Any other 2xx means that the store doesn't serve ranges.
- The restore fails if the image's size or ETag changes meanwhile, or its Last-Modified if it has no ETag. If the answer to HEAD or to the probe leaves one out, the first range that has it sets it. They're compared byte for byte, within a run and between runs, and needn't be UTF-8. A change that shows in none of those goes unnoticed.
- The target is a regular file, and ends up with the image's size. A missing one is created once the store has given the image's size.
- The first block has to come whole before the target is changed. With no list, that's the image's first `--block-size` bytes. In a resumed run, it's the first block that isn't all recorded. An empty image has no block to wait for, so the target is replaced at the end, and a crash or a disk error just then can lose what it held.
- A second restore to a target that's being written is refused.
- From when it opens the target, a run looks every second whether the target's name still leads to that file, and once more at its end. If it doesn't, the run exits with 3, whatever else went wrong, and doesn't name `--resume`. The old file keeps what was written to it, or its old contents if the first block hadn't come.
- A target that's also the block list, standard output or standard error is refused, under any name. So the image can't be sent to /dev/stdout.
- In a block list, blocks count from 0, a run includes both of its ends, and blank lines are skipped.
- A list with no lines, or only blank ones, exits with 2 as empty, even if the image is empty too. On standard input or a pipe, that's found where a wrong first line would be, so a missing target has been created by then.
- A list that's a folder, a named file that's empty, or its earliest malformed or backward line, is reported before any request. Otherwise that file's earliest line past the image's end is reported before any range but the probe, and before the target is opened. The file is read again as it's restored, so it mustn't change meanwhile.
- In a size, K, M and G are powers of 1,024.

### A store that refuses HEAD
- After a 403, 405 or 501 for HEAD, the run goes on with no message, and sends no other HEAD. It sends a probe, which is a range request for the image's first cluster, even if that isn't listed or is already recorded. So that cluster has to be readable.
- The probe's answer gives the image's size and version, and its bytes go in the cache. It has ten attempts of its own, and each counts as on demand in the closing line.
- A 206 has to hold just that cluster, and give a total in its Content-Range. Only a 416 with `Content-Range: bytes */0` means that the image is empty. Any other 416 ends the restore, as from a store that won't clip the probe to a small image.
- A 200 is the whole image if its Content-Length is at most one cluster, and its Content-Range gives just those bytes and that total. The body of any other 200 isn't read.
- Any other answer that isn't retried exits with 1, and the target and its record aren't created or changed.

### The record
- It's named as the target, with `.resume` added. It holds the URL without its query, the image's size and version, and which bytes are restored.
- If that name holds anything but an undamaged record, even a link to one, the run exits with 3 and names it. That comes before the list is read or any request is sent.
- It's saved before the target's first write, every three seconds while there are new blocks, and when a run fails. A run that can't sync its blocks then exits with 3, whatever else went wrong.
- A run that starts afresh discards an earlier record just before the target's old contents, and exits with 3 if it can't. If it then fails with the target unchanged, it puts the record back. A crash just then leaves the old contents with no record.
- A run whose target was moved or replaced removes it, even if another restore has saved it since. If it can't, the message says so.
- Success removes it, unless both `--resume` and `--blocks` were given.
- If it can't be saved, or removed after a success, the run says so once and goes on. So a complete restore still exits with 0.
- After a failed sync, the target and the record are cut back to before the lowest byte that was being synced, since writing that byte again may not save it. If that drops recorded blocks, one line says from which byte they have to be restored again, and the record is removed until the cut is made. So a kill or a second failure just then leaves no record. The blocks that are dropped may be an earlier run's.
- If the record can't be removed just then, the target is cut anyway. The record then counts too much, but a resume is refused as too short, which keeps rule 1.

### Resuming
- With no record, or a missing or empty target, `--resume` starts afresh. Otherwise it keeps the target, even with `--overwrite`, and says how many bytes are already restored.
- Bytes that earlier runs recorded are skipped as if they weren't asked for, though guesses may cover them. Every option may differ between runs.
- A resumed run with no list first drops what lies past the last recorded byte, all of which it restores again.
- It's refused for the first of these that applies: the URL is spelled differently before its `?` (exit 2), the target is too short for what's recorded (3), the earlier runs saw no ETag or Last-Modified (1), or the image's size or version has changed (1). Only the last needs a request.
- If the answer to HEAD leaves out the recorded version's header, the first range is held to it. So a run that needs no range doesn't notice a change then. A probe is held to it like any range, whether or not the earlier runs used HEAD.
- A message names `--resume` if it refuses a target that isn't empty and has a record, or if the run wrote blocks and can be resumed. One can't be if it has no record or no version, if the image changed, or if the target was moved or replaced.
