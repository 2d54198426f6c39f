# Downloads Ahead of Choices

This is a TCP server for a writers' circle whose illustrated, branching stories are too large to download before reading. It sends a reader the pictures and narration of the scene that they're in, beginning with enough of each file for it to play. Then it looks a few choices ahead, rules out the scenes that their story flags can't lead to, and sends the rest by how soon and how probably it'll be needed. Authors can see where readers still had to wait.

To use it, see [Running it](#running-it) and [Writing a story](#writing-a-story). No reading app comes with it, and [The protocol](#the-protocol) has what you need to write one. To change it, see [What's proved, and what's only tested](#whats-proved-and-whats-only-tested) and [How it's built](#how-its-built).

## Running it
Build the server and start it:

    stet build
    AUTHORS=ann:ann-0123456789abcdef tmp/main --listen 127.0.0.1:7000 --data data

It prints `listening on 127.0.0.1:7000` when it's ready, and Ctrl-C or SIGTERM stops it. Everything is saved in the `--data` folder, which is `data` by default.

`AUTHORS` lists the circle's `name:token` pairs, with commas between them. The token above is only for trying it out, so make each real one from 16 random bytes. Anyone may read. The protocol isn't encrypted, so authors on an open network should connect through a tunnel.

### A first story
Paste this into Bash in a second terminal. It uploads three tiny files, publishes a story and starts to read it.

```bash
sum() { printf %s "$1" | sha256sum | cut -c-64; }
show() { timeout 1 cat <&"$1"; echo; }
story='{"title": "The Manor", "lookahead": 2, "scenes": [
  {"name": "hall", "text": "A door is locked.", "files": ["hall.png"], "choices": [
    {"label": "Unlock it", "to": "vault", "needs": ["key"]},
    {"label": "Go out", "to": "garden"}]},
  {"name": "garden", "files": ["garden.png"], "choices": [
    {"label": "Take the key", "to": "hall", "sets": ["key"]}]},
  {"name": "vault", "files": ["vault.png"]}]}'

exec 3<>/dev/tcp/127.0.0.1/7000 4<>/dev/tcp/127.0.0.1/7000
echo "AUTHOR ann-0123456789abcdef" >&3
for f in hall garden vault; do printf "PUT $f.png ${#f} $(sum $f)\n$f" >&3; done
printf 'PUBLISH manor %d\n%s' ${#story} "$story" >&3; show 3

printf 'READ manor\nWINDOW 8\n' >&4; show 4
echo "GOT $(sum hall) 0" >&4; show 4
echo "WAITS manor" >&3; show 3
```

The first five lines that it prints are the author's, and the last of those is `OK 1`, for the story's first edition. The reader then gets a token, a `SCENE` line and a `PIECE` that holds the hall's picture. Once they've confirmed that, the garden's picture comes without their asking. The vault's doesn't, since they have no key, and fetching it would take them past the two choices that the server looks ahead. The last line is the author's report of the one wait, which was for the hall.

### The warnings at the first start
The server works without either of these variables, but set them before you keep real stories in it.
- **`DATA_THERE`** guards against a mistyped path or a disk that isn't mounted, where the server would otherwise start afresh with no stories. Leave it unset for the first start, and set `DATA_THERE=1` for every later one. The server then refuses to start if its data is missing.
- **`BACKUP_SENT`** is about backups, which the server doesn't make. It warns at each start until you set this. If the data needs no backup, or you've arranged your own, set `BACKUP_SENT=none`. If you use the `out/backup` that `stet deploy backup` writes, set it to the folder where `out/backup send` leaves its receipt.

However you make it, a backup needs both data/store and data/media. The simplest way is to stop the server and copy the whole folder. Take one before you upgrade, since an older build may refuse data that a newer one has written. A new build may also need some free disk for its first start.

### Exit codes
| Code | Meaning |
|-|-|
| 0 | The server was asked to stop, and did. |
| 1 | It couldn't listen at that address, or it failed in some way that isn't listed here. |
| 2 | An option or a variable is missing or wrong, or `DATA_THERE` is set and there's no data. |
| 3 | Another server is using the data, or the data is older than its last backup. |
| 4 | The data in data/store is damaged, or a newer build wrote it. |
| 101 | It met a bug of its own, outside any connection. |
| 102 | It ran out of memory. |
| 143 | It was asked to stop, and that interrupted a write. |

## Writing a story
A manuscript is JSON, with a `title`, its `scenes`, optional `leads` and an optional `lookahead` of 0 to 4 choices (3 by default). A reading starts at the first scene, with no flags set. A scene has a `name`, and may have `text`, `files` and `choices`. A choice has a `label` and the scene that it goes `to`, and may have:

| Field | Meaning |
|-|-|
| `needs`, `unless` | It's open only if all the flags in `needs` are set, and none of those in `unless`. |
| `sets`, `clears` | The flags that it changes. |
| `weight` | How likely it is beside the other open choices, from 1 (the default) to 1,000. |

A manuscript is refused if `needs`, `unless` or `clears` names a flag that none of its choices sets.

A file's priority is the chance that the reader will need it, halved for each further choice that comes before it, and added up over the routes that lead to it. Chances start from the weights, which count for as much as ten readers, and then follow what the edition's readers choose.

### Leads
Narration can play before all of it has arrived. Beside `scenes`, `"leads": {"hall.ogg": 100000}` says how many of a file's first bytes are enough to begin, from 1 to 268,435,456. The file's **lead** is the pieces of 65,536 bytes that hold those, and its **tail** is the rest. A file with no number is all lead, which suits a picture. A lead covers those contents under every name in the edition, and if several names have a number, the largest counts. A name that no scene lists is refused.

Pieces go in this order:
1. The scene's leads, in the order that it lists its files.
2. The scene's tails, which take turns: the lowest piece index goes first, and a tie goes by that list.
3. The leads of all guesses, by priority.
4. The tails of guesses, a file at a time, by priority.

To choose a lead, think of the slowest link that your readers have, and share it evenly among the scene's files that have tails. A tail has to arrive while its file plays.
- If that share is faster than the file plays, take its headers and first few seconds. Narration at 128 kbit/s plays 16,000 bytes a second, so 100,000 is about six seconds.
- If it's slower, add what it can't bring in time. A minute of that narration is 960,000 bytes, and 100 kbit/s brings 750,000 in a minute, so add 210,000.
- Give files that play together leads of about the same size. Otherwise the one with the longer lead gets none of its tail until the other has caught up.
- Give no lead to a file that can't play from its first bytes, such as an MP4 with its index at the end.

Then look at WAITS. `stalls` mean that a lead in that scene was too short. Other waits are for the leads themselves, and shorter ones would cut them.

### Correcting a story
Publish it again under the same name. New readers get the new edition, and those who are partway through stay where they are until their client sends UPDATE. That goes by names, so:
- **Keep the name of each scene that a reader may be in.** They land in the scene of that name, even if no choice leads there any more. If it's gone, they can't move until they've reached one that you kept. To rescue readers from a dead end, keep its name and give it a way out.
- **Keep the name of each flag that still matters,** and don't reuse one for something else. A reader who moves loses any flag that the new edition doesn't name, and a later edition can't give it back. To keep a flag that you aren't testing for now, leave it in some choice's `sets`.
- **A new flag starts unset,** even for a reader who's past the choice that sets it. Check that they can still go on.

**You can't retire an edition or withdraw a file from it.** An old edition and its files go on being sent, and go on counting against your quota, for as long as it has a reading. Neither REMOVE nor a new edition changes that, and a reader can keep a reading for as long as they like, so check your files before you publish.

You're free to reorder scenes and choices, and to rename files. A reader is sent only the contents that they haven't confirmed. Editions that were published before the server had UPDATE didn't record their flags' names, so only a reader with no flag set can move from or to one.

## The protocol
A **reading** is one reader's trip through a story, over any number of connections, and is known by its token. A **move** takes a reading to a later edition of its story.

A command is a line of words, and each gets one reply, in order. A line that's never finished is never carried out, and ends the connection after a minute's wait. Keep both sides of the connection open, since closing your sending side ends it. A checksum is SHA-256 in hex. A listing is `OK n` and then n lines. A connection begins with one of these:

| Command | Reply |
|-|-|
| `STORIES` | A listing of `name "title"`. Any of these five may follow. |
| `READ story` | `OK token`, and a SCENE line. It begins a reading of the latest edition. |
| `RESUME token` | The same, for a reading that began earlier. Any other connection to it ends. |
| `UPDATE token` | The same as RESUME, but it first moves the reading to its story's latest edition, if it isn't there already. |
| `AUTHOR token` | `OK` |

Use RESUME to carry on with the story just as it was, as after a dropped connection in the middle of a scene. Use UPDATE when the reader can take a change, as when they open the story again or ask for corrections. The token stays the same, and there's no moving back. Show the SCENE that comes back afresh, since its text, files and choices' numbers may all be new. If the answer is `ERR no_place`, nothing has changed, so RESUME on a new connection, and try UPDATE again from a later scene. Keep the files that you've confirmed, even those that the new edition doesn't use, since they won't be sent again if a later one does.

### Readers
| Command | Reply |
|-|-|
| `WINDOW n` | `OK`. Up to n pieces (0 to 64) may now be unconfirmed. It's 0 on a new connection. |
| `CHOOSE number` | A SCENE line. The scene that's left needn't have arrived. |
| `GOT file index` | `OK`, once it's saved. It confirms a piece, or with no index the whole file. |
| `BAD file index` | `OK`. The piece failed its check, and is sent again if it's still wanted. |
| `NEED file index` | `OK`. The player has run out, and the file's lead now runs at least to that piece. It must be one of the scene's. This lasts until the next accepted choice, or the end of the connection. |

`SCENE` is followed by JSON with the scene's `name`, `text`, `files` (each with a `name`, `size` and `sha256`, and if it has a tail, the number of `lead_pieces` that its author chose) and open `choices` (each with a `number` and a `label`). Elsewhere `file` is a file's checksum, so the same contents under two names are one file. A `name` may be one like `../x`, so a client should save files by checksum. Between replies, the server sends:
- `PIECE file index size checksum`, and after that line `size` bytes, which belong at `index` × 65,536 in the file.
- `LOST file`, if its own copy is damaged or can't be read. It tries again after your next accepted choice, or on the next connection. When the file's turn comes, you then get the rest of it, or `LOST` once more.

A whole command that has arrived goes before the next piece, and pieces go on while a line is unfinished.

A client should first confirm whatever it already has, including any GOT that went unanswered, and then open its window. Guesses come only once all of the scene is confirmed, tails included, and take only half of the window, rounded up. Those already on their way can't be called back after a choice, so keep the window small on a slow link.

Begin playing a scene once you have the first `lead_pieces` of each file that has that field, and all of every other file. Go on confirming pieces as they come. If the player runs out, pause it, confirm what has arrived, send NEED for the last piece that you want before it goes on, and play again when you have the file up to there. If you reconnect meanwhile, send that NEED again.

### Authors
| Command | Reply |
|-|-|
| `PUT name size checksum`, then the bytes | `OK`. It replaces any file of yours by that name. One that fails takes no disk, but counts against your quota for an hour. |
| `FILES` | A listing of `name size checksum`. |
| `REMOVE name` | `OK`. Neither this nor PUT changes an edition that's already published. |
| `PUBLISH story size`, then the manuscript | `OK edition`, or `ERR invalid` and what's wrong. |
| `WAITS story [edition]` | A listing of the 1,000 places with the most waiting, the worst first. |

To mend a file that readers get `LOST` for, upload it again under any name, which needs room in your quota. Once PUT answers `OK`, all of your editions that use those contents can send them, even after that name is replaced or removed. A reader who got `LOST` is sent them after their next choice, or when they reconnect.

Each line of WAITS is JSON. It has the `scene`, the scene that readers came `from` and their `choice` (both left out for the opening), counts of `arrivals`, `waits`, `abandoned` waits and `stalls`, and `total_ms` and `longest_ms`. A reader is waiting while their window is open and part of their scene's leads is unconfirmed. A stall is a wait that a NEED began, and it's in the other numbers too. Readers who moved into a scene by UPDATE have a line of their own until their next choice or move, with `"updated": true` and no `from` or `choice`. A move is an arrival there, and abandons any wait in the edition that was left.

### Refusals
A refusal is `ERR` and a word.

| Word | Meaning | The connection |
|-|-|-|
| `malformed` | The line isn't a command. | closes |
| `denied` | The author's token is wrong. | closes |
| `quota` | You already have all that you may store. | closes |
| `down` | The server couldn't do its part. A write may or may not have been saved. | closes |
| `moved` | The reading has been resumed or updated on another connection. This may come between replies. | closes |
| `missing` | There's no such story to READ or reading to RESUME or UPDATE, or your reading has been removed. | closes |
| `no_place` | UPDATE found no scene of your scene's name in the latest edition, or you have a flag set and either edition didn't record its flags' names. It changes nothing, and any other connection to the reading goes on. | closes |
| `missing` | Any other command names a file, piece, story or edition that isn't there, or NEED names a file that isn't in the scene. | stays open |
| `corrupt` | An upload doesn't match its checksum. | stays open |
| `invalid` | A manuscript has a mistake, which the rest of the line describes. | stays open |
| `not_yours` | The story is another author's, whether or not it has the edition that was named. | stays open |
| `not_open` | The scene has no such choice, or your flags don't allow it. | stays open |

### Limits
| For each | At most |
|-|-|
| name | 100 ASCII letters, digits or any of `. _ - /` |
| file | 256 MiB, and it can't be empty |
| scene | 64 files and 16 choices, with 16 flags in each list |
| story | a 4 MiB manuscript, a 500-byte title, 4,096 flags and 65,536 pieces (4 GiB) |
| author | 20,000 files of 16 GiB in all, and 1,000 editions with 256 MiB of manuscripts |
| address | 2,000 saved readings, out of the server's 200,000 |

A reading is kept for 90 days after its last use, with two exceptions:
- When an address has its 2,000, a new reading from there takes the place of that address's own longest unused, provided that it has been unused for more than 30 days. Otherwise READ gets `ERR quota`. No other reading goes, even on a full server.
- When the server has its 200,000, any other new reading takes the place of the longest unused one of the address that has the most, provided that it has more than 100. If none does, READ gets `ERR down`.

So an address with 100 readings or fewer never loses one early.

## What's proved, and what's only tested
"Proved" means that `stet prove` has shown it for every input, taking the store and the other libraries to work as described. Anything that isn't called proved here is only tested.

### The three promises
1. **Missing pieces of the current scene always go before guesses.** This is proved of every piece that the server picks. While a reader has yet to confirm any part of their scene, the piece is one of that scene's.
2. **Nothing is sent ahead for a scene that the flags make unreachable within the lookahead.** This is proved of every piece that it picks, too. Each belongs to a scene that the reader can reach within the lookahead, by choices that their flags would allow at each step.
3. **A file is never sent again once the reader has confirmed it.** This is proved in steps. A confirmed piece is never picked, whichever branch or name uses it. A GOT is answered only after a save, and resuming or moving a reading keeps exactly its confirmations. The code in readers.stet that joins those steps is only tested, and so is surviving a crash. The store also checks each change as the server runs, and refuses one that would forget a confirmation.

All of the proofs start from the story as the server holds it. Reading its scenes, lists of files, choices, flags and leads from the manuscript is only tested. So are parsing commands and wording replies.

### The rest, by topic
**Sending pieces**
- It's proved that pieces are picked in the order that's given under [Leads](#leads), with each file's lowest first. Working out the guesses' priorities is only tested.
- It's proved that a picked piece fits in the window, and isn't already on its way.
- It's proved that a piece is picked whenever the window has room and the reader lacks one of their scene's, unless that's on its way or `LOST`. The same goes for guesses, once the scene is confirmed and less than half of the window is in use.
- It's only tested that the server goes on to send the piece, and that it keeps a true record of the window, the pieces on their way and the lost files.

**Choices and leads**
- It's proved that a choice is accepted exactly when the flags allow it, leads to its own scene, and changes just the flags that it names.
- It's proved that a lead is the pieces that hold its bytes, and that leads and NEED change only the order of pieces. Asking for one of the scene's pieces lengthens just that file's lead, and never shortens it. That lasts until the next accepted choice or connection.
- It's only tested that CHOOSE and NEED act on what they name, and that SCENE shows the right choices and leads.

**Confirmations and connections**
- It's proved that a GOT confirms the pieces that it names and no others, and that nothing on a connection takes that back.
- It's proved that WINDOW, CHOOSE, GOT, BAD and NEED are answered only after a save.
- It's proved that a connection can't save once its reading has been resumed or updated elsewhere, and that it checks for that before each piece.
- It's only tested that a silent reader is told of that at once, and slows nobody down.

**Moves**
- It's proved that only UPDATE calls the code that moves a reading, and that a reading moves only to its story's latest edition.
- It's proved that a move lands in the scene of the same name, with just those of the reader's flags that the new edition names. It's refused as `no_place` exactly as [Refusals](#refusals) says, and that changes nothing.
- It's only tested that publishing records the right name for each flag, and that WAITS counts a move.
- It's tested, and checked as the server runs, that confirmations of files that an edition doesn't use last until the next move.

**Uploads and damaged files**
- Each piece is checked against its checksum as it's read from the disk. It's proved that a PIECE message is made only from bytes that passed that check.
- It's proved that an accepted choice lets every `LOST` file be picked again, and that a refused one doesn't.
- Uploads, their checksums, authors' quotas, deleting a failed upload and mending a file are only tested. So is an edition's going to the right upload for each file.

**Authors and editions**
- It's proved that a published edition never changes, and that a story never changes hands.
- It's proved that PUBLISH and WAITS act for the author who signed in. A valid edition is refused as `not_yours` exactly when the story is another's. An author gets WAITS for each of their editions, and any other author gets `not_yours`.
- It's only tested that the author's token is checked rightly, and that a report has only its own edition's lines.

**Waits**
- It's proved that after each command, a reader is waiting exactly when their window is open and they lack part of their scene's leads. That's a stall exactly when a NEED began it.
- It's proved that counting a wait or an arrival adds the right amounts to its own line, and changes no other.
- It's only tested that waits are timed rightly, end on a choice or a lost connection, and are each counted once and as what they were.

**How long a reading is kept**
- It's proved that a reading is kept for 90 days after its last use, with just the two exceptions under [Limits](#limits). Resuming it, updating it and saving a command each count as a use.
- It's proved that an address with 2,000 readings is refused another exactly when its longest unused has been used within 30 days. Otherwise that one goes, and no other.
- It's proved that a reading that makes way on a full server is its address's longest unused, and that the address has more than 100. If the server's counts are right, no address has more, and a full server turns READ away only if none has more than 100.
- It's only tested that a reading counts against the right address, that those counts are right after a restart, and that a command that changes nothing records the right time. So is telling the connection of a reading that goes, and counting its wait.

**Sweeping**
- It's proved that an edition is never removed while it has a reading, or is its story's latest.
- It's proved that a sweep's two checks rule out a file that still has a name or is in an edition, and that a new edition uses only files that have names. As the server runs, the store also refuses to name a file that was removed, or whose upload is overdue.
- It's only tested that a sweep goes by both checks, spares an upload in progress, finds all that it should, and keeps the bytes that mended a file.

## How it's built
| In src/ | What's there |
|-|-|
| main | The settings, and starting up. |
| story, manuscript, lookahead, delivery, moving, session | The rules, which use no network or disk. |
| talk, readers, authors | The code that serves connections. |
| protocol, refusal, values | The commands and replies, and the names and sizes in them. |
| state | The store, which gathers the saved tables and lists the rules that every change keeps. |
| uploads, editions, readings, habits, waits | The saved tables. |
| readings/ | The parts of readings: `holds` for which connection has one, `moves` for UPDATE, `room` for adding and removing them, and `rules` for the store's checks. |
| media | The files' bytes. |
| leftovers | Deleting the bytes of failed uploads. |
| sweep | Freeing the readings, editions and files that are no longer used. |
| promises | Proofs that span several calls. It never runs. |

NOTES.md has the rules that must always hold, and the smaller ones that this page leaves out.

### Where the tests are
Run `stet prove --thorough` and `stet test --thorough --scripts` before a change lands.

A module's own tests are beside it, as delivery.tests is beside delivery.stet. The tests in src/behavior/ run the whole server on a simulated network, disk and clock, with crashes and disk faults, and use the helpers in src/testing/. Many tests draw their cases at random, and compare the server with a plain model.

| To check | Look in src/behavior/ at |
|-|-|
| What's sent, and in what order | sending, leads |
| Every byte that readers are sent, and every number in WAITS, against a model | drawn_readers |
| RESUME, and what survives a crash | resuming |
| UPDATE | updates |
| WAITS | waits, and leads for stalls |
| Lines that arrive in parts, refusals and silence | framing, refusals, silent_readers |
| PUT, FILES and REMOVE | uploads, failed_uploads |
| PUBLISH | publishing |
| `LOST` files | mending |
| How long a reading is kept | expiry, full_address |
| Which editions and files are freed | sweeping |

src/main.tests has starting and stopping, and src/readings.tests has a full server. On the built program, test/readme.sh runs this page's example, and test/run.stet tries the largest file, the widest story and 2,000 silent readers. slow/full.stet fills it with 200,000 readings, and has to be run by hand.
