# Reviews

## 2027-01-08, at e625598
**No bug found.** All of this was tried on the built server, apart from the full disk.

- **A separate model,** with exact fractions for the odds, agreed on every reply, every piece and its order, and the counts in WAITS. That was 1,100 drawn stories and 4,000 moves, with three readers each, leads, NEED, BAD, repeated contents, kills and restarts.
- **The limits:** a 4 GiB scene (33 s to download), 20,000 guessed files (8 s), 4 MiB manuscripts of nine shapes, 1,900 readers at once, and 200 in the widest story, who held up another reader by 6 ms at most.
- **Odd input:** names such as `..` and `HTTP/1.1`, control characters in text, broken JSON, huge numbers, and lines at the length limit.
- **Things at once:** eight RESUMEs and UPDATEs of one token, a shutdown during 600 downloads, too few file descriptors, and readers downloading mended files while a sweep moved their bytes.
- **The data:** a media file cut short (`LOST`), a journal cut short (exit 4), a second server (exit 3), a linked folder, and a sweep of old editions on a simulated full disk.
- **A slow link,** at 100 kbit/s. A wait of 10.5 s was reported as that with a window of 2, but as 13 to 16 s with one of 8 or 64. README.md already advises a small window there.

### For the owner to decide
Each of these follows NOTES.md, but could hurt someone. I saw each happen.

1. **Readers can stop an author from publishing or mending.** One reading keeps its edition, and that edition's files, on the author's quota for 90 days, and anyone can begin or renew one. After 64 editions of a 4 MiB manuscript, each opened once by a stranger, PUBLISH got `ERR quota`, even after a sweep. At the limit of 20,000 files, so did the PUT that would mend one. Should an author be able to retire an edition, and should mending be allowed beyond the quota?
2. **An author can't withdraw a file.** After REMOVE and a new edition without it, an earlier reading was still sent it, and it will be for as long as that reading is resumed. That matters for a picture that should never have been published.
3. **One client can shut out its whole school or proxy.** It took under a second to begin an address's 2,000 readings. Every READ from that address then got `ERR quota`, and no command frees a reading before its 90 days are up. A class of 30 who each begin one a day would get there too.
4. **A damaged file can go unnoticed.** With a narration's tail cut off, the reader got `LOST` and no guesses, while WAITS showed only one finished wait of 0 ms. After the author mended it, that connection still got nothing. Should authors be told, and should a connection try again?
5. **One reader can set everyone's odds.** Going round a loop 20 times put a choice of weight 1 ahead of one of weight 1,000 for the next reader.
