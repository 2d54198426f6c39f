# Reviews
The bugs below have since been mended, and the owner has settled the questions. README.md and NOTES.md say what holds today.

## 2027-01-08, a second review, at c169df0
**Two bugs found.** This looked where the review below didn't.

### Bug 1: readers who are doing nothing slow every download, to minutes
**Input:** On the built server, publish a story of one scene with a 256 MiB file, and another with no files. Open many connections, at most 2,000 from an address, that each send `READ` for the second story and then stay silent, as someone looking at a page does. One more reader then reads the first story over loopback, with `WINDOW 8`, confirming each piece.

**The right answer:** about 2 s, however many others are connected. They ask for nothing and are sent nothing, and the server lets them stay for an hour.

**What it did:** Everything arrived intact, but the server kept a core busy for the whole of each slow download.

| Silent connections | The download | A CHOOSE | 30 readers at once, 4 MiB each |
|-|-|-|-|
| none | 1.5 s | about 1 ms | 0.4 s |
| 1,000 readers | 30 s | 11 ms | 1.6 s |
| 2,000 readers | 66 s | 24 ms | 3.6 s |
| 5,000 readers | 173 s | 57 ms | 7.3 s |
| 5,000 that sent only STORIES | 1.9 s | under 1 ms | 0.3 s |

It was quick again once they had left. A window of 2 or 64 was just as slow. One stranger can make the row for 2,000, within their address's quota. It hasn't always been so: beside 2,000 silent readers, 32 MiB took 0.2 s when built at 6017fa8, and 8 s at 1db21df and today.

### Bug 2: an upload that only just fails to fit shuts out all readers for an hour
This is rare, and I saw it only on the tests' simulated disk, with the real `main`.

**Input:** With the helpers in clients.tests, call `publish_manor()`, begin a reading, call `leave_room_for(400_200)`, and PUT a file of 400,000 bytes. It also happens with 400,400 bytes free, and for a file of 8,000,000 bytes with 8,003,900 free.

**The right answer:** PUT gets `ERR down`, its bytes are deleted, and readers go on. NOTES.md says that "an upload that doesn't fit on the disk is deleted at once", and that's what happens with 390,000 bytes free.

**What it did:** PUT got `ERR down`, but all of its bytes stayed on the disk. The reader's next command got `ERR down`, and so did a new READ, then and 55 minutes later. The author couldn't free those bytes, since REMOVE got `ERR missing`. READ worked again when I tried it after 71 minutes.

### What held
All of this was on the built server.
- **Upgrades:** data saved by the builds at 99421a5, 6017fa8 and 1db21df, each killed during waits, and then resumed or updated by today's.
- **A full server:** 200,000 readings from 101 addresses. It restarted in 1 s after a kill. Before and after that, newcomers displaced one early reading from each of the largest holders, and an address with 100 lost none.
- **Names that begin other names,** for authors and stories, in FILES, WAITS and a real sweep of 36 editions and their files.
- **Framing:** CRLF, tabs, a byte at a time, capital hex, a GOT cut short, 65,536 GOTs sent before any reply is read, and an upload made of commands.
- **Manuscripts** with a byte order mark, in UTF-16 or Latin-1, or with half a surrogate pair, a repeated field, a line break in a field's name or a million open brackets.
- **The rest:** eight copies of the data taken under load, a lost media folder that was then mended, a name removed and replaced during its own upload, and listening on IPv6.

### For the owner to decide
The five questions below still stand. There's one more:

6. **Half a command holds back every piece.** After `READ`, `WINDOW 8` and the letters `GO`, sent together, no piece came while that line was unfinished. Nor did any come to a client that sent the first two and then closed its sending side. Rule 4 in NOTES.md has no such exception. Should pieces go on, or should README.md tell clients to send whole lines and keep both sides open?

## 2027-01-08, at e625598
**No bug found.** All of this was tried on the built server, apart from the full disk.

- **A separate model,** with exact fractions for the odds, agreed on every reply, every piece and its order, and the counts in WAITS. That was 1,100 drawn stories and 4,000 moves, with three readers each, leads, NEED, BAD, repeated contents, kills and restarts.
- **The limits:** a 4 GiB scene (33 s to download), 20,000 guessed files (8 s), 4 MiB manuscripts of nine shapes, 1,900 readers at once, and 200 in the widest story, who held up another reader by 6 ms at most.
- **Odd input:** names such as `..` and `HTTP/1.1`, control characters in text, broken JSON, huge numbers, and lines at the length limit.
- **Things at once:** eight RESUMEs and UPDATEs of one token, a shutdown during 600 downloads, too few file descriptors, and readers downloading mended files while a sweep moved their bytes.
- **The data:** a media file cut short (`LOST`), a journal cut short (exit 4), a second server (exit 3), a linked folder, and a sweep of old editions on a simulated full disk.
- **A slow link,** at 100 kbit/s. A wait of 10.5 s was reported as that with a window of 2, but as 13 to 16 s with one of 8 or 64. README.md already advises a small window there.

### For the owner to decide
Each of these follows NOTES.md, but could hurt someone. I saw each happen.

1. **Readers can stop an author from publishing or mending.** One reading keeps its edition, and that edition's files, on the author's quota for 90 days, and anyone can begin or renew one. After 64 editions of a 4 MiB manuscript, each opened once by a stranger, PUBLISH got `ERR quota`, even after a sweep. At the limit of 20,000 files, so did the PUT that would mend one. Should an author be able to retire an edition, and should mending be allowed beyond the quota?
2. **An author can't withdraw a file.** After REMOVE and a new edition without it, an earlier reading was still sent it, and it will be for as long as that reading is resumed. That matters for a picture that should never have been published.
3. **One client can shut out its whole school or proxy.** It took under a second to begin an address's 2,000 readings. Every READ from that address then got `ERR quota`, and no command frees a reading before its 90 days are up. A class of 30 who each begin one a day would get there too.
4. **A damaged file can go unnoticed.** With a narration's tail cut off, the reader got `LOST` and no guesses, while WAITS showed only one finished wait of 0 ms. After the author mended it, that connection still got nothing. Should authors be told, and should a connection try again?
5. **One reader can set everyone's odds.** Going round a loop 20 times put a choice of weight 1 ahead of one of weight 1,000 for the next reader.
