# Downloads Ahead of Choices

A TCP server that sends a branching story's pictures and narration ahead of the reader.
