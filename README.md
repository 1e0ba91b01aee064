# restore

This program copies a disk image from a remote *store* to a local file, which is called the *target*. It's for a store that serves byte ranges over HTTP, and limits how many requests it takes each second.

The store keeps the image in pieces of one size, called *clusters*, and the program only asks for whole ones. To make the most of each request, it fetches the clusters that it expects to need next, many at a time, and keeps them in a cache. A request that fetches ahead like that is a *guess*. A request for a cluster that's needed now, and isn't cached or on its way, is a *miss*. A miss goes ahead of every guess that's still waiting.

## Restoring an image
You need Stet and Python 3.10 or later. From the top of a fresh checkout, these commands build the program as tmp/main, make an image of 16M, restore it, and compare the two.

    stet build
    head -c 16777216 /dev/urandom > tmp/sample.img
    python3 test/with_store.py tmp/sample.img tmp/main {url} tmp/disk.img --cluster-size 64K --rate 20
    cmp tmp/sample.img tmp/disk.img && echo "They match."

After the build's own messages, they print:

    Restored. Range requests: 4 on demand, 3 speculative.
    They match.

The requests "on demand" are the misses, and the "speculative" ones are the guesses. Their numbers vary a little from run to run.

test/with_store.py stands in for a real store. It serves the image on the loopback address until the restore ends, and puts the image's URL in place of `{url}`. With a real store, run just the part from `tmp/main` on, with your own URL and target. Give the store's cluster size as `--cluster-size`, and its limit of requests per second as `--rate`.

To run the example again, add `--overwrite`, since a target that isn't empty is refused. To build the program for real use, run `stet release -o out/restore`, and keep the folder out/ together.

The exit code says how a restore ended.

| Code | Meaning |
|-|-|
| 0 | The target is complete and on the disk. |
| 1 | The store failed. |
| 2 | The command line or the block list has a mistake. |
| 3 | The target couldn't be written, was moved or replaced, or something else has the name of its record (see Resuming). |

## Restoring some blocks
A *block* is 4K of the image, unless `--block-size` says otherwise. To restore only some blocks, or to choose their order, list them in a file or on standard input. Each line has a block's number, counting from 0, or a run that includes both of its ends. Each block goes to its own offset, and the rest of the target is zeros.

    printf '2048-4095\n0-15\n70\n' | python3 test/with_store.py tmp/sample.img tmp/main {url} tmp/part.img --cluster-size 64K --rate 20 --blocks -

A list in a regular file that `--blocks` names is checked whole before the target is opened. A list on standard input or from a pipe is restored a line at a time, as it comes, so a wrong line after its first block leaves the target incomplete. A list with no lines, or only blank ones, exits with 2, and changes nothing that was there.

## Other options
In a size, K, M and G are powers of 1,024.

| Option | Default | Meaning |
|-|-|-|
| `--max-request SIZE` | 4M | This is the most to ask for in one request. |
| `--cache SIZE` | 128M | This is the most image data to cache. Guesses reach up to a quarter of it ahead. |
| `--connections N` | 4 | This is the most requests to have under way. Each holds its answer in memory, outside the cache. |
| `--block-size SIZE` | 4K | This is the size of a block. The first one is held in memory, outside the cache, until it's whole. |
| `--overwrite` | | This discards what the target holds, once the first block has come. |
| `--resume` | | This goes on with a restore that stopped. If there's one to go on with, it keeps the target, even with `--overwrite`. |

## Resuming
A restore that fails or is stopped before its first block has come leaves the target as it was. After that, it leaves the target incomplete. To go on from there, run the command again with `--resume`. The URL's query and any option may differ, and so may whether the store answers HEAD.

That works because every restore keeps a *record* of which bytes it has restored, and from which *version* of the image. The version is the store's ETag header, or its Last-Modified if it has no ETag. The record is named as the target with `.resume` added, and never holds the URL's query. A run that exits with 1 or 2 has recorded all that it wrote, and a signal or a power cut loses about the last five seconds' blocks.

Success removes the record, unless both `--resume` and `--blocks` were given. So you can restore urgent blocks with both, and the rest later with `--resume` alone.

With no record, or a missing or empty target, `--resume` starts afresh. Otherwise it refuses, and changes nothing, if:
- the URL differs other than in its query (exit 2),
- the target is too short for what's recorded (exit 3),
- the store gave neither an ETag nor a Last-Modified (exit 1), or
- the image's size or version has changed (exit 1).

If no record can be saved, as in a read-only folder, the restore says so once and goes on.

## Rarer cases
If the store answers 400, 413 or 416 to a range of several clusters, the restore lowers `--max-request` to half of that range for the rest of the run, and says so. With a store that refuses large ranges in another way, you have to set `--max-request` yourself.

A cluster that the store can't serve only fails the restore if it's asked for. Finding it among the guesses costs a few dozen requests.

A restore learns the image's size and version from a HEAD request. If the store answers that with 403, 405 or 501, as it may for a URL that's signed only for GET, the restore sends a *probe* instead, which is a range request for the first cluster. The probe counts as on demand, and is retried as a miss is. If it fails, the restore exits with 1, and the target and its record aren't created or changed.

If the target's name stops leading to the file that's being written, the restore notices within about a second, removes the record, and exits with 3. It doesn't touch a file that has taken the name.

## Limits
These can end in `Restored.` with a wrong image, or lose data:
- A HEAD that says `Content-Length: 0` is believed. If the store says that wrongly, `--overwrite` leaves an empty target.
- `--overwrite` discards the old contents before it finds out whether the image fits on the disk.
- If the store sends neither an ETag nor a Last-Modified, an image that changes during a run gives a mix of both versions, with no warning. So does one whose ETag is empty or weak and stays the same, even if its Last-Modified changes.
- A resume ignores the URL's query. So it can mix two images that differ only there, if they have the same size and version.
- If the store only sends the version with its ranges, a resume that needs no range doesn't notice that the image has changed.
- Changes that are made to the target in place, such as truncating it or copying over it, can't be seen, during a run or between runs. Nor can replacing it between runs. If you edit or replace it, remove its record too.
- A target that's reached through a link has a record for each name. A restore through one name leaves the other's record, which `--resume` then trusts.
- If the target is moved or replaced, and the run is killed before it notices, the record stays, and counts the old file's blocks. Remove it, or `--resume` will trust it, as will one that starts before the run has noticed. The same goes for a record that the run says it can't remove.
- A file that takes the record's name during a run is replaced or removed, with no message.
- After a failed sync, the target and its record are cut back to before the bytes that were being synced, since writing those again may not save them. That can cost blocks that were recorded, and the run then says so. If the run is killed or the disk fails again before that cut, only resuming a restore of the whole image, with no list in any run, is safe. Otherwise start again with `--overwrite`.
- If the disk is slower than the store, a signal or a power cut also loses the blocks that the disk hadn't caught up with.

These end the restore with 1:
- A store that ignores ranges can't be used. A 200 with no Content-Range is never taken for the image, however small that is, since it could be a login page.
- A store that refuses HEAD has to give the image's size in the probe's Content-Range, and not `*`. For an empty image, it has to answer 416 with `Content-Range: bytes */0`.
- Such a store has to serve the first cluster, even if you don't list it or it's already restored. If the image is smaller than a cluster, the probe reaches past its end, and the store has to clip that range.
- A store that only sends its ETag with HEAD is reported as having changed the image.
- Over HTTPS, a range is refused if it has no Content-Length and only a bare close ends it. The message names a setting that you can't change.
- If the image is replaced by one that ends before the next range does, the message gives status 416 or a wrong range, and not the change. It may advise `--resume`, which is then refused.

These cost time or memory:
- Only silence is timed, so an answer or an error page that drips in holds up the restore, with no message. The pause for a 429 or 503, and the lower size for a 400, 413 or 416, only begin once the whole of that answer has come.
- A single 400, 413 or 416 lowers the size for the whole run, even if it was a stray one or was for a bad cluster. The rest of the run may then fetch one cluster at a time.
- A store that cuts long ranges short makes the restore crawl, and no message suggests lowering `--max-request`.
- A list of short runs in no order costs several requests for each run.
- A cache that's too small for a list's interleaved runs gets no warning, and the same clusters are then fetched many times.
- More `--connections` than the system's limit on open files stall the run, and can keep it from saving its record.
- Each line of a list is held whole, so naming a disk image as the list can take twice its size in memory.
- The record is held in memory, outside the cache, at up to about 100 bytes for each separate run of blocks.

## What's proved
Stet's prover shows that these rules hold for every input, and `stet prove` checks that. The *scheduler* is the part that chooses each range request and keeps the cache.

These hold for every range request that the scheduler hands out (src/scheduler.stet):
- It starts and ends on a cluster boundary, or ends at the image's end, and is no larger than `--max-request`.
- Once the scheduler is told that a range of several clusters got a 400, 413 or 416, later ones have at most half as many. Nothing else lowers the size, and nothing raises it.
- It shares no byte with a request that's under way, and asks for no cluster that's in the cache.
- It isn't a guess if a miss is waiting to be sent, or has been sent and not yet answered.
- It keeps this run within `--rate`, counting each request from when it's sent until a second after it's answered or given up on. So delays in the network can't bunch requests over the store's limit, unless one arrives after it was given up on.
- It isn't handed out during a pause, and no more than `--connections` are under way with it counted.

And these hold for the clusters that the restore asks for:
- One that isn't cached is a miss, unless a request for it is under way. If that's a guess and it fails, the cluster becomes a miss then.
- A miss never waits for a connection. It's handed out if there's no pause, and the unanswered requests and those answered in the last 1.03 s are fewer than `--rate`. Otherwise the scheduler asks for a wait of at most 1.01 s, or until the pause ends.
- The scheduler only gives up on a cluster after a request for that cluster alone has failed. So a guess that went along can't be the cause.
- The bytes that the scheduler gives for a cluster, fresh or from the cache, are those at that cluster's place in an answer from the store, which may be the probe's.
- The cached clusters never add up to more than `--cache`.

The program asks for each range that's handed out once, and tells the scheduler how that request ended, with the bytes or the failure that came (src/restore.stet). HEAD requests and probes keep within `--rate` too, and nothing else uses the network.

Bytes are only taken from an answer whose Content-Range names the range that was asked for, or for a probe, the image's first cluster (src/store.stet).

These hold for the probe (src/restore.stet and src/store.stet):
- It's only sent after HEAD has failed with 403, 405 or 501, and no HEAD is sent after such a failure.
- It asks for one cluster's worth of bytes from the image's start.
- The scheduler is given the bytes of the same probe that described the image, and counts each attempt as on demand.

The target isn't written to or resized until a cluster that was asked for has come, or the restore has ended well without needing one, except that it's cut after a failed sync (src/main.stet).

These hold for the record (src/progress.stet, src/recorder.stet and src/byte_set.stet):
- A run only adds a byte to it after writing that byte, and then syncing the file, both with success.
- Each of the regular saves holds just those bytes, and the ones that the run started with.

Those are about the file that the run opened. `Restored.` is only printed if, after the target was finished, its name was looked up and led to the device and inode that the run had noted (src/main.stet and src/watch.stet). That those are the opened file's is only tested.

These hold for the steps of a resume (src/record.stet, src/store.stet, src/version.stet, src/byte_set.stet and src/target.stet). That a run takes each step, with the right record, and acts on its answer is only tested.
- The check of the record only passes if it has the same address, has a version, and counts no byte past the target's end.
- The check for a changed image only passes if the size is the recorded one and, after a probe, if that answer showed the recorded version. Checking the version after a HEAD is only tested.
- The search for the next bytes to restore skips only recorded bytes, and finds none that's recorded.
- If the target is cut short before the first block is written, that drops no byte that's being resumed. A run that starts afresh has removed the earlier record before that cut.

The proofs don't cover the HTTP client, or the way from the scheduler's bytes to their place in the target. So only tests show that the finished target matches the image. The proofs about time suppose that the scheduler is told the true time, by a clock that doesn't go backward.

## What's only tested
No proof covers these rules, but `stet test --scripts` tries them. The tests in src/scenes/ run the whole program on a simulated machine, and the scripts in test/ run the built program against a store on the loopback address.
- An answer's body is put together rightly, the right bytes of each cluster reach the target, even with a failing network or disk, and a restore finishes.
- The options reach the scheduler, it's told the true time, a waiting connection wakes when it should, and the HTTP client sends nothing twice. A simulated store checks alignment, size, overlap, priority, refused sizes and rate from its own side, with throttling, errors, slow connections and uneven delays.
- `--overwrite` discards all of the old contents, and an earlier record is discarded if the target is missing or empty.
- The target is left alone until all of the first block has come, even if that takes several clusters. A list in a file is checked first, and an empty list changes nothing.
- The right failures are retried, as often as they should be, and with the right pauses.
- A refusal's status is read rightly, and each lower size is reported.
- A refused HEAD leads to a probe, the size and the version are read rightly from its answer, and its cluster is kept in the cache. Runs that succeed give the same target with HEAD and without.
- A change to the image is noticed, during a run or between runs.
- A target that's also the list or the program's output is refused.
- The record is true after a kill, a power cut or a failing disk at any point, and it keeps up during a pause. It reads back as it was saved, and a damaged one is refused.
- A target that's moved or replaced is noticed soon, whatever the run is doing. That leaves no record, and doesn't change the new file.
- Any series of resumed runs adds up to the image, and a refusal to resume changes nothing.
- No file but the target and its record is changed. The limits in package.stet can't say that, so they allow any file.
- A bad cluster costs a few dozen requests, and a failure that passes costs few.
- The guesses are good, nearby ones are merged, and they leave a turn for a miss. A cluster stays in the cache until that's full.

## What's checked at run time
Each answer's range, length and image version are checked, and so is that the restore waits for one cluster at a time. The record has a checksum. An answer's bytes have no checksum to be checked against.
