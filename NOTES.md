# Notes

## Rules that must always hold
1. Each chapter starts later than the one before it.
2. Every chapter starts inside the video, on a whole second.
3. A lone time in a sentence never becomes a chapter list.
4. Every title is a span of the description, exactly as the uploader wrote it.
5. A plain scan gives the same chapters, or the same reason for finding none.
6. No description, however odd or long, crashes or stalls a batch.
