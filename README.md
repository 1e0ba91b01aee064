# restore

Restores a disk image from a block store that serves byte ranges over HTTP and limits its requests per second. It guesses which blocks come next, merges those guesses into large cluster-aligned requests, and keeps what comes back in a bounded cache. A block that's needed now goes ahead of every guess that's still waiting.

Build it with `stet release -o out/restore`, and keep the folder out/ together. Then give it the image's URL, a target file, and the store's cluster size and rate limit:

    out/restore "$IMAGE_URL" disk.img --cluster-size 64K --rate 20

To restore some blocks, or to choose their order, list them in a file or on standard input. Each goes to its own offset, and the rest of the target is zeros.

    printf '4096-8191\n0-15\n70\n' | out/restore "$IMAGE_URL" part.img --cluster-size 64K --rate 20 --blocks -

| Option | Default | |
|-|-|-|
| `--max-request SIZE` | 4M | The most to ask for in one request |
| `--cache SIZE` | 128M | The most image data to cache. Guesses reach up to a quarter of this ahead |
| `--connections N` | 4 | The most requests to have under way. Each holds its answer in memory, outside the cache |
| `--block-size SIZE` | 4K | The size of a block in the list |
| `--overwrite` | | Discard what the target holds. Without this, a target that isn't empty is refused |

It exits with 0 once the target is complete and on the disk, 1 if the store failed, 2 for a mistake in the command line or the block list, and 3 if the target couldn't be written.

## What's proved
These hold for every range request that the scheduler hands out (src/scheduler.stet):
- It starts and ends on a cluster boundary, or ends at the image's end, and is no larger than `--max-request`.
- It shares no byte with a request that's under way.
- It isn't a guess if a demand miss is waiting to be sent, or has been sent and not yet answered.
- It, the unanswered requests and those answered in the last second add up to no more than `--rate`. The store sees a request before it answers, so delays in the network can't bunch them over its limit.

It's also proved that the cached clusters never add up to more than `--cache`.

## What's only tested
- That the program sends just what the scheduler hands out, and tells it truly when each request is answered and ends. The tests check the rules above again from the store's side, with throttling, errors and uneven delays.
- That the right bytes reach the target, even with a failing network or disk, and that a restore finishes.
- That the guesses are good, that nearby ones are merged, and that a cached cluster isn't fetched again.

Each answer's range, length and image version are checked at run time. Its bytes have no checksum to be checked against.
