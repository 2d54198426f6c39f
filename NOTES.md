# Notes

## Open questions
None.

## Rules that must always hold
1. While I lack any piece of the scene that I'm in, I'm sent nothing but that scene's pieces.
2. I'm sent nothing for a scene that my flags keep me from reaching within the lookahead.
3. Once the server has answered my confirmation of a piece, it never sends me that piece again, whichever branch or edition uses it and under whatever name, even after a reconnection, a crash or an UPDATE.
4. I'm not kept waiting for nothing: if I have room for a piece, and lack one that I need or may soon need, one is sent.
5. What I'm sent is exactly what the author uploaded.
6. I can make a choice exactly when my flags allow it.
7. Only a story's author can replace it, see where its readers waited, or tell which of its editions still exist.
8. A sweep never takes an edition or a file that my reading still needs.
9. Mending a file never changes what an edition says or sends, and never sends me a piece that I've confirmed.
10. While my address holds 100 readings or fewer, nobody else's READ can cost me one.
11. My reading is kept for 90 days after its last use, unless it makes way on a full server, or after 30 days for one from my own full address.
12. No tail of my scene is sent while a piece of its leads could be, and no guessed tail while a guessed lead could be.
13. Leads and NEED never change which pieces I may be sent, only their order.
14. My reading changes edition only by UPDATE, and only to its story's latest.
15. A move leaves me in the scene of the same name, with just those of my flags that the new edition names.
16. Readers who are doing nothing don't slow me down, and each is still told at once if its reading is resumed elsewhere.
17. An upload that's known to have failed takes no disk, and deleting it never costs a file that FILES lists or an edition uses.

## Other rules
- Readers have no accounts, so "the reader" is one reading: one trip through a story, over any number of connections. A client that begins another reading can confirm the files that it already has. One that loses its files has to begin another, since a confirmation can't be taken back.
- A piece is missing until the reader confirms it, even once it's on its way.
- Every choice counts toward the odds, even if one reader makes it again and again in a loop.
- There's no command to take a story down. Its author can only publish another edition.
- A reading is removed, with its confirmations, after 90 days without use. READ, RESUME, an UPDATE that isn't refused and each answered command are uses.
- A move keeps my confirmations, by each file's checksum. Those of files that the new edition doesn't use are kept too, for as long as the reading is, since a later edition may use them again. A file that has changed at all is another file, and is sent whole.
- After a move, a GOT for a file that only the earlier edition used gets `ERR missing`, and confirms nothing.
- A move goes straight to the latest edition. Those in between don't matter, even if they lack my scene or my flags.
- A flag that I set and then cleared isn't set, so it doesn't keep me from leaving an edition that didn't record its flags' names.
- A reading counts against the IPv4 address or IPv6 /48 that began it, which is saved with it. A school or a proxy shares one address's 2,000, and its 100.
- An address's longest unused reading goes by the order of its uses, and its 30 days by the clock. If the clock has been set back, no other goes in its stead.
- A reading that makes way for another may be in use. Its connection then ends with `ERR missing`, and any wait is counted as abandoned. A refused READ removes nothing.
- An edition that isn't the latest is removed, with its report, once it has no readings.
- A file that was replaced or removed counts against its author's quota until no edition uses it. A failed upload counts for an hour, which is also how long an upload may take. Both are freed by a sweep every ten minutes.
- A failed upload's bytes are deleted at once. If it may have been saved, or the disk won't delete them, the server tries again every second. Those that a crash left are deleted at the next start.
- A reader who gets `LOST` gets no guesses while they're in that file's scene, even if only its tail is lost. Only the server's log reports the damage, and the author isn't told.
- Each upload is stored apart, and counts against the quota, even if the author already has the same contents. Mending takes no more room than that. A sweep that can't read a file which may be the only good copy leaves it for the next sweep.
- A flag that no choice sets is reported only if the manuscript has no other mistake. The first is named, going by scene, then choice, then `needs`, `unless` and `clears`. Any choice may be the one that sets it, even one that no reader can reach. Only PUBLISH checks this, so an older edition may have such a flag.
- A lead belongs to a file's contents, throughout its edition. A name in `leads` must itself be listed by a scene, even if its contents are there under another name. One that couldn't be a file's name is refused like any other bad name.
- My scene's leads go first, in the order that its author lists them. Then its tails take turns, by the lowest piece index and then that order. Then come the leads of all guesses, and then their tails, a file at a time. Guesses that tie, to one part in a billion, go in the order that the manuscript first names them.
- Choices are counted apart for each set of open choices, for the first 64 such sets in a scene.
- A reader is waiting while their window is open and part of their scene's leads is unconfirmed. The wait is abandoned if they choose, close their window, lose their connection, or resume or update on another first, and those last two add at most a minute after their last saved command. Coming back begins another wait, so there can be more waits than arrivals.
- NEED lengthens a lead until the reader's next accepted choice, or the end of their connection. SCENE always shows the author's lead.
- A wait is a stall if a NEED began it, and stays one until it ends. The wait that begins when the reader opens their window again, or comes back, isn't one.
- A wait is counted when it ends. One that's cut short by a crash or a failing disk is counted if the reading is resumed or updated, in the edition where it began.
- A scene's line for readers who moved into it covers all the editions that they came from. Like any line of WAITS, it's listed only once one of its waits has been counted.
- A connection that's silent for an hour is closed. One that's partway through a line is closed after a silent minute, which begins once there's nothing more to send it.
- Each of a reader's commands is saved before it's answered, so while the disk is full, readers get `ERR down` too. REMOVE still works then, and the next sweep frees the file if no edition uses it.
