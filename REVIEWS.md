# Reviews

## 2027-01-07, of 217d67d
I ran the built program against stores on the loopback address, and found two bugs. Unless a case says otherwise, the image is 16M of random bytes with an ETag, and the options are `--cluster-size 64K --rate 20`.

### Bugs
**1. If the target is replaced during a run, the record counts bytes that the new file doesn't have, and `--resume` reports success for a wrong image.**
- Input: start a restore to disk.img with `--max-request 256K --rate 5`. After 4.5 s, rename another file of 16M over disk.img. Then do as the message says, and run it with `--resume`.
- Right answer: the resume refuses, or restores every block, and the first run doesn't advise it. NOTES.md's rules 10 and 11 say so. README.md only excepts changes *between* runs, which can't be seen, and this one was seen.
- What it did: the first run exited with 3, saying that the file "has been removed or replaced", and then `"disk.img": no such file or folder. To go on from there, use --resume`. It kept its record. The resume said `3473408 bytes already restored` and `Restored.`, and exited with 0. Those 3,473,408 bytes were the other file's.
- It also happens to a user who removes the record, as README.md says to. 1.5 s into the same restore, run `mv disk.img old.img; rm disk.img.resume`, and then `echo 4095 | restore … disk.img --resume --blocks -`, which exits with 0. Stop the first run with SIGTERM 4 s later. By then it has saved its own record over the new target's. `--resume` said `7405568 bytes already restored` and exited with 0, with 1,808 of the 4,096 blocks never restored.
- If the target is moved aside and another file takes its name, and the run is left to end, it says `Restored.` and exits with 0, though disk.img has none of the image (rule 1).

**2. One unreadable cluster makes the good ones before it take minutes, even if it isn't asked for.**
- Input: the store answers 500 to any range that holds byte 15,728,640, and serves all others. Use `--cluster-size 4K`, and a list with the line `0-3839`, which stops just before that byte.
- Right answer: exit 0 within seconds. No block that's asked for is bad, and NOTES.md says that a guess that fails is dropped. With a healthy store it takes 10 requests and 0.1 s.
- What it did: it took 255 s and 2,032 requests, though the target was right. 1,012 of those asked for the bad cluster, which it never needed.
- With 64K clusters, 503 for byte 12,582,912 and the line `0-3071`, it took 100 s and 140 requests, where a healthy store takes 0.1 s and 8. With no list, 4K clusters and 404 for byte 15,728,640, it took 255 s to exit with 1.

### For the owner to decide
Each of these follows the ticket, README.md or NOTES.md, or isn't covered by them. I saw each, and each could hurt a user.
1. **A probe's short 200 is taken for the whole image.** A store refused HEAD, and answered GET with 200 and a 19-byte login page. With `--overwrite`, the page replaced a 16M target, with exit 0. Another sent just the bytes asked for, as a 200 with no Content-Range. That gave exit 0 and a target of 64K, where with HEAD it gives exit 1, so rule 13 doesn't hold for it.
2. **A target that's reached through a link has a second record.** A restore to disk.img stopped at 10M. Another image was restored with `--overwrite` to cur.img, a symbolic link to disk.img. `--resume` on disk.img then exited with 0, with 10M of the other image in it. Nothing but this program had changed the file.
3. **Images that differ only in their query can be mixed.** `?id=1` and `?id=2` had the same size and Last-Modified, and no ETag. A restore of the first, resumed with the second, exited with 0 and a mix of the two.
4. **A store with no ETag or Last-Modified gets no warning.** Its image changed during the run, which exited with 0 and a mix of both versions.
5. **A resume that needs no range can miss a change.** With every block recorded, and an ETag that's only sent with ranges, it exited with 0 and the old version.
6. **The target isn't protected from other programs during a run.** Truncating it, or copying over it in place, gave exit 0 and a wrong image.
7. **An error page that drips in holds up the restore with no message.** Nine bytes, 10 s apart, held it for 90 s.
8. **One stray 400 lowers the size for the whole run.** A single one, for the second range, took the run from 7 range requests to 130.
9. **Some stores can't be used.** Without HEAD, it exits with 1 if the first cluster is unreadable but not listed, or if the store won't clip the probe to a small image (the open question in NOTES.md). A store that sends its ETag only with HEAD gets "the image has changed", though it hasn't.

### Tried, with nothing wrong
- 300 random series of up to four resumed runs, with HEAD and without, and with odd cluster, block, cache and request sizes. The store throttled, refused sizes, dropped connections and cut answers short. It checked alignment, size and rate, and the target was compared after each success.
- SIGINT, SIGTERM and SIGKILL, each followed by a resume, and a list on standard input that paused for 40 s.
- Chunked, close-delimited, gzip-labeled, dripping and overlong answers, 30 s of silence, odd Retry-After values, and error pages that were huge or cut short.
- URLs with escapes and odd paths, closed or full standard streams, odd and long target names, and lists with a byte-order mark, CR LF, repeats and huge numbers.
- Sizes from 1 byte to 65536T, and 1 to 1,000 connections. A 4G image took 7 s and 148M of memory. Lists for a 1G image, with up to 524,288 lines and 32 interleaved runs, each took under 3 s.

I didn't try HTTPS, a full or failing disk, or a power cut.
