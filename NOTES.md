# Notes

## Open questions
- **Who is "the reader" that a file is never sent to again?** Readers have no accounts, so it's one reading: one trip through a story, over any number of connections. A client that begins another reading can confirm the files that it already has. One that loses its files has to begin another, since a confirmation can't be taken back.
- **Is a piece still "missing" once it's on its way?** We say yes, until the reader confirms it. That costs a round trip before guessing starts, but a piece that has to be sent again never queues behind a newer guess.

## Rules that must always hold
1. While I lack any piece of the scene that I'm in, I'm sent nothing but that scene's pieces.
2. I'm sent nothing for a scene that my flags keep me from reaching within the lookahead.
3. Once the server has answered my confirmation of a piece, it never sends me that piece again, whichever branch uses it and under whatever name, even after a reconnection or a crash.
4. I'm not kept waiting for nothing: if I have room for a piece, and lack one that I need or may soon need, one is sent.
5. What I'm sent is exactly what the author uploaded.
6. I can make a choice exactly when my flags allow it.
7. Only a story's author can replace it, or see where its readers waited.
