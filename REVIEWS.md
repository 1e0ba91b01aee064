# Reviews
Bugs 1 to 3 and gaps 1 and 10 have since been fixed. The other findings stand.

## 2027-01-07, of 217d67d
I ran the built program against stores on the loopback address, and found two bugs. Unless a case says otherwise, the image is 16M of random bytes with an ETag, and the options are `--cluster-size 64K --rate 20`.

### Bugs
**1. If the target is replaced during a run, the record counts bytes that the new file doesn't have, and `--resume` reports success for a wrong image.**
- Input: start a restore to disk.img with `--max-request 256K --rate 5`. After 4.5 s, rename another file of 16M over disk.img. Then do as the message says, and run it with `--resume`.
- Right answer: the resume refuses, or restores every block, and the first run doesn't advise it. NOTES.md's rules 10 and 11 say so. README.md only excepts changes *between* runs, which can't be seen, and this one was seen.
- What it did: the first run exited with 3, saying that the file "has been removed or replaced", and then `"disk.img": no such file or folder. To go on from there, use --resume`. It kept its record. The resume said `3473408 bytes already restored` and `Restored.`, and exited with 0. Those 3,473,408 bytes were the other file's.
- It also happens to a user who removes the record, as README.md says to. 1.5 s into the same restore, run `mv disk.img old.img; rm disk.img.resume`, and then `echo 4095 | restore … disk.img --resume --blocks -`, which exits with 0. Stop the first run with SIGTERM 4 s later. By then it has saved its own record over the new target's. `--resume` said `7405568 bytes already restored` and exited with 0, with 1,808 of the 4,096 blocks never restored.
- If the target is moved aside and another file takes its name, and the run is left to end, it says `Restored.` and exits with 0, though disk.img has none of the image (rule 1).

**2. One unreadable cluster makes the good ones before it take minutes, even if it isn't asked for.**
- Input: the store answers 500 to any range that holds byte 15,728,640, and serves all others. Use `--cluster-size 4K`, and a list with the line `0-3839`, which stops just before that byte.
- Right answer: exit 0 within seconds. No block that's asked for is bad, and NOTES.md says that a guess that fails is dropped. With a healthy store it takes 10 requests and 0.1 s.
- What it did: it took 255 s and 2,032 requests, though the target was right. 1,012 of those asked for the bad cluster, which it never needed.
- With 64K clusters, 503 for byte 12,582,912 and the line `0-3071`, it took 100 s and 140 requests, where a healthy store takes 0.1 s and 8. With no list, 4K clusters and 404 for byte 15,728,640, it took 255 s to exit with 1.

### For the owner to decide
Each of these follows the ticket, README.md or NOTES.md, or isn't covered by them. I saw each, and each could hurt a user.
1. **A probe's short 200 is taken for the whole image.** A store refused HEAD, and answered GET with 200 and a 19-byte login page. With `--overwrite`, the page replaced a 16M target, with exit 0. Another sent just the bytes asked for, as a 200 with no Content-Range. That gave exit 0 and a target of 64K, where with HEAD it gives exit 1, so rule 13 doesn't hold for it.
2. **A target that's reached through a link has a second record.** A restore to disk.img stopped at 10M. Another image was restored with `--overwrite` to cur.img, a symbolic link to disk.img. `--resume` on disk.img then exited with 0, with 10M of the other image in it. Nothing but this program had changed the file.
3. **Images that differ only in their query can be mixed.** `?id=1` and `?id=2` had the same size and Last-Modified, and no ETag. A restore of the first, resumed with the second, exited with 0 and a mix of the two.
4. **A store with no ETag or Last-Modified gets no warning.** Its image changed during the run, which exited with 0 and a mix of both versions.
5. **A resume that needs no range can miss a change.** With every block recorded, and an ETag that's only sent with ranges, it exited with 0 and the old version.
6. **The target isn't protected from other programs during a run.** Truncating it, or copying over it in place, gave exit 0 and a wrong image.
7. **An error page that drips in holds up the restore with no message.** Nine bytes, 10 s apart, held it for 90 s.
8. **One stray 400 lowers the size for the whole run.** A single one, for the second range, took the run from 7 range requests to 130.
9. **Some stores can't be used.** Without HEAD, it exits with 1 if the first cluster is unreadable but not listed, or if the store won't clip the probe to a small image (the open question in NOTES.md). A store that sends its ETag only with HEAD gets "the image has changed", though it hasn't.

### Tried, with nothing wrong
- 300 random series of up to four resumed runs, with HEAD and without, and with odd cluster, block, cache and request sizes. The store throttled, refused sizes, dropped connections and cut answers short. It checked alignment, size and rate, and the target was compared after each success.
- SIGINT, SIGTERM and SIGKILL, each followed by a resume, and a list on standard input that paused for 40 s.
- Chunked, close-delimited, gzip-labeled, dripping and overlong answers, 30 s of silence, odd Retry-After values, and error pages that were huge or cut short.
- URLs with escapes and odd paths, closed or full standard streams, odd and long target names, and lists with a byte-order mark, CR LF, repeats and huge numbers.
- Sizes from 1 byte to 65536T, and 1 to 1,000 connections. A 4G image took 7 s and 148M of memory. Lists for a 1G image, with up to 524,288 lines and 32 interleaved runs, each took under 3 s.

I didn't try HTTPS, a full or failing disk, or a power cut.

## 2027-01-07, a second review, of d733770
The code is the same as above, so those findings stand. I looked where that review didn't: HTTPS, a failing disk, the system's limits, odd version headers, and lists that are out of order. I found two more bugs, both smaller than those. The image and the options are as above, unless a case says otherwise.

### Bugs
**3. A change to an ETag that isn't UTF-8 goes unnoticed, and the run reports success for a mix of two versions.**
- Input: the store sends the ETag `"caf\xE9-1"`, where `\xE9` is one byte, and no Last-Modified. That's rare, but HTTP allows such bytes in an ETag. Use `--max-request 256K --rate 10`. After 2 s, replace the image with another of the same size, whose ETag is `"caf\xE9-2"`.
- Right answer: exit 1, saying that the image has changed, as it does if the `é` is in UTF-8. Every answer showed its version, so NOTES.md's rule 14 applies.
- What it did: it exited with 0, with nothing on standard error. The target had 73 clusters of the old image and 183 of the new. It's the same with HEAD and without.
- A stopped restore from such a store can't be resumed either. With the ETag `"\xFF\xFE"` and no change, `--resume` exited with 1, saying that "the store gave no ETag or Last-Modified".

**4. If the image is replaced by one that ends before the next range does, the run doesn't say that it has changed, and advises `--resume`, which can't work.**
- Input: use `--max-request 256K --rate 10`. After 2 s, replace the image with one of 1M, whose ETag is `"v2"`. The store then answers 416, with `Content-Range: bytes */1048576` and the new ETag.
- Right answer: exit 1, saying that the image has changed, and not naming `--resume`, as it does if the new image has 12M. The answer showed both the new size and the new version, and NOTES.md's last line rules that advice out.
- What it did: it said `lowering --max-request to 128K`, and then `the store answered with status 416. To go on from there, use --resume`. The resume was refused, since the image had changed. No data was lost.
- If the new end falls inside the range, so that the store clips its 206, it says `the store sent the wrong range`, with the same advice.

### For the owner to decide
These go on from the nine above. Each follows a ticket, README.md or NOTES.md, or isn't covered by them. I saw each, and each could hurt a user.

10. **An empty list on standard input erases the target.** With `--overwrite --blocks -` and no input, as when the command before the pipe fails, the old contents became 16M of zeros, with exit 0. README.md doesn't warn of that.
11. **A HEAD that says `Content-Length: 0` is believed with no range to check it.** From a store that said so of a 16M image, `--overwrite` left an empty target, with exit 0.
12. **`--overwrite` discards the old contents before it finds that the image can't fit.** A 32T image with the list `0` left 4K on ext4, and exited with 3, advising `--resume`. Under a 5M limit on file size, the list `4000` left an empty target and no block. With an empty list, the old contents are kept.
13. **An empty or weak ETag hides a change that Last-Modified shows.** The ETag stayed empty, or stayed `W/"a"`, while the image and its Last-Modified changed. Each run exited with 0 and a mix of both versions.
14. **A file that takes the record's name during a run is lost.** Notes written to disk.img.resume a second into a run were gone at its end, with no message.
15. **A store that cuts long ranges short makes the restore crawl.** One answered with at most 1M of each range, as a 206 with a true Content-Range. That took 59 s, 474 range requests and 234 messages, none of which named `--max-request`.
16. **A list of short runs in no order costs several requests for each.** A 1G image in 4,096 shuffled lines of 256K took 11,198 range requests, which is over nine minutes at `--rate 20`, and fetched 3.6G. One request for each line would do.
17. **A cache that's too small for the list gets no warning.** With 8M clusters, the default cache and 20 runs interleaved block by block, it had fetched 6.2G in 40 s for a list of 160M, and I stopped it.
18. **More connections than the limit on open files stall the run.** I used a 1G image, answers that took 0.5 s, and `--connections 1000 --cache 1G --max-request 256K --rate 5000`. With a limit of 256 files, it had restored 160M after 100 s. With 1,024 and HTTPS, it took 52 s, and said that it couldn't save its record.
19. **A line of the list is held whole.** Giving 4G of zeros as `--blocks`, as one might by naming a disk image, took 8G of memory before `line 1` was reported.
20. **Over HTTPS, a whole range is refused if only a bare close ends it.** That's a 206 with no Content-Length, and no TLS close_notify. It exited with 1 after 92 s, and said to `set Request.allow_close_delimited`, which a user can't do.

### Tried, with nothing wrong
- HTTPS with a trusted and an untrusted certificate, with HEAD and without, a 1G image, a slow link and answers cut short. SIGKILL and SIGHUP, each followed by a resume, and a run suspended for 40 s.
- 218 runs in which a sync, write, truncation, rename, removal or open failed, once or from then on, by strace's fault injection. They were fresh, overwriting and resumed runs, with a list and without. No run or later `--resume` succeeded with a wrong image, and `--resume` worked wherever it was advised. A failed sync also ended a run that was waiting on standard input.
- A record of four million separate runs, which took 10 s and 335M of memory, and resumed rightly. A cluster of 3G, clusters of 512 bytes, and 1,000 connections, each with an image of 1G or more.
- Lists that were nearly sorted, sparse, overlapping or mixed with scattered reads, and a list file that was emptied during the run, which exits with 2.
- Target names with a newline or bytes that aren't UTF-8, and a target that's a pipe, a device, a folder, or a dangling or looping link.
- Repeated and very long ETags, 103 Early Hints, a 200 of the wrong length, and 503 for three ranges in ten.

I didn't try a power cut. The injected faults only made calls fail, so I didn't see a disk that really loses what it was given.
