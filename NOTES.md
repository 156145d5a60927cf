# Notes

## Open questions
SPEC.md is a short brief. These are the readings that were chosen, for the owner to confirm.

- **What does the space budget measure?** It caps all the library's thumbnails together, shown and
  staged. It isn't "this much more than now", since each restart would then get a new allowance and
  forget the space that the killed run had freed.
- **Which albums win when not all fit?** As many albums as possible are switched, so several small
  ones are preferred to one large one.
- **What if a creator chose no focal point?** The picture's middle is used. But a focal point that
  is malformed, given twice, outside its picture or for a picture that isn't there keeps the album
  on its old thumbnails, since a guess could crop out what the creator chose.
- **What is a "simple raw pixel file"?** A binary PPM (P6) with 8 bits a channel.

## Rules that must always hold
1. An album shows all its old thumbnails or all its new ones, even after a kill or a power cut.
2. Every crop contains its focal point.
3. My originals are never changed.
4. The converter never takes the thumbnails over the space budget.
5. An album that won't fit, or has an unreadable picture, keeps its old thumbnails.
6. After a kill, a finished thumbnail is reused if its source and crop are unchanged, and never
   otherwise.
7. Space that one album frees is used to make room for another.
