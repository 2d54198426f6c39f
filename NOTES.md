# Notes

## Open questions
None.

## Rules that must always hold
"I" am one reading: one reader's trip through a story, over any number of connections. A "move" is a reading's change of edition.

1. While I lack any piece of the scene that I'm in, I'm sent nothing but that scene's pieces.
2. I'm sent nothing for a scene that my flags keep me from reaching within the lookahead.
3. Once the server has answered my confirmation of a piece, it never sends me that piece again, whichever branch or edition uses it and under whatever name, even after a reconnection, a crash or an UPDATE.
4. I'm not kept waiting for nothing: if I have room for a piece, and lack one that I need or may soon need, one is sent.
5. What I'm sent is exactly what the author uploaded.
6. I can make a choice exactly when my flags allow it.
7. Only a story's author can replace it, see where its readers waited, or tell which of its editions still exist.
8. A sweep never takes an edition or a file that my reading still needs.
9. Mending a file never changes what an edition says or sends, and never sends me a piece that I've confirmed.
10. While my address has 100 readings or fewer, nobody else's READ can cost me one.
11. My reading is kept for 90 days after its last use, unless it makes way on a full server, or after 30 days for one from my own full address.
12. No tail of my scene is sent while a piece of its leads could be, and no guessed tail while a guessed lead could be.
13. Leads and NEED never change which pieces I may be sent, only their order.
14. My reading changes edition only by UPDATE, and only to its story's latest.
15. A move leaves me in the scene of the same name, with just those of my flags that the new edition names.
16. Readers who are doing nothing don't slow me down, and each is still told at once if its reading is resumed elsewhere.
17. An upload that's known to have failed takes no disk, and deleting it never costs a file that FILES lists or an edition uses.

## Other rules
These are the ones that neither SPEC.md nor README.md gives.

### Sending
- A confirmation can't be taken back, so a client that loses its files has to begin another reading.
- The odds count every choice, even one that a reader makes again and again in a loop. They're counted apart for each set of open choices, for the first 64 such sets in a scene.
- Guesses that tie, to one part in a billion, go in the order that the manuscript first names them.
- A reader who gets `LOST` gets no guesses while they're in that file's scene, even if only its tail is lost. Only the server's log reports the damage.
- A connection that's silent for an hour is closed. The minute's wait for the rest of a line begins once there's nothing more to send.

### Readings
- A move goes straight to the latest edition, even if those in between lack the reader's scene or flags. A flag that was set and then cleared doesn't stand in its way. Afterwards, a GOT for a file that only an earlier edition used gets `ERR missing`, and confirms nothing.
- A reading's uses are READ, RESUME, an UPDATE that isn't refused and each answered command. "Longest unused" goes by the order of uses, and the 30 and 90 days by the clock. If the clock has been set back, no other reading goes instead of the longest unused.
- A reading counts against the IPv4 address or IPv6 /48 that began it, so a school or a proxy shares one address's limits.
- A reading that's removed takes its confirmations with it. One that makes way for another may be in use, and any wait of its is then abandoned. A refused READ removes nothing.

### Waits
- A wait is abandoned if the reader chooses, closes their window, loses their connection, or resumes or updates on another. The last two add at most a minute after their last saved command. Opening the window again, or coming back, begins another wait, which isn't a stall. So there can be more waits than arrivals.
- A wait is counted when it ends, and a line of WAITS is listed only once one of its waits has been. One that a crash or a failing disk cuts short is counted if the reading is resumed or updated, in the edition where it began.

### Manuscripts
- A flag that no choice sets is reported only if there's no other mistake. The first is named, going by scene, then choice, then `needs`, `unless` and `clears`. Any choice may be the one that sets it, even one that no reader can reach.
- A name in `leads` must itself be listed by a scene, even if its contents are there under another name.

### The disk and quotas
- A sweep runs every ten minutes. It removes each edition that has no readings and isn't its story's latest, with its report. A file that was replaced or removed counts against its author's quota until a sweep finds that no edition uses it. If the sweep can't read what may be the only good copy, it leaves that for the next.
- An upload may take an hour. A failed one's bytes are deleted at once, or at the next start after a crash. If it may have been saved, or the disk won't delete them, the server tries again every second. Its quota is freed by the first sweep after its hour.
- Each of a reader's commands is saved before it's answered, so while the disk is full, readers get `ERR down` too. REMOVE and sweeps still work then.
