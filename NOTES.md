# Notes

## Open questions
None.

## Rules that must always hold
1. An album shows all its old thumbnails or all its new ones, even after a kill or a power cut, and
   however often it's tried.
2. Every crop contains its focal point.
3. My originals are never changed.
4. The converter never takes the thumbnails over the space budget, counting each album as it was
   last measured.
5. An album that won't fit, or has an unreadable picture, keeps its old thumbnails.
6. After a kill, a finished thumbnail is reused if its source and crop are unchanged, and never
   otherwise.
7. Space that one album frees is used to make room for another.
8. A picture whose old thumbnails were all private stays private, whatever its new ones are called.
9. A run ends, however busy an album is.
10. A switched album shows exactly the same bytes with or without `--carry-over`. Nothing stale or
    damaged is carried over.
11. Until an album switches, the converter alters neither the bytes nor the permissions of anything
    that it shows, even if the album is kept or the run is killed.
12. Space that a carried file still takes is never counted as freed.
13. With `--album`, an album that I didn't name is never changed.
14. An album that's switched shows the same bytes with or without `--album`.

## Other rules
- Without `--budget`, only the disk's free space limits the run. K, M and G are powers of 1,024.
- The budget caps all the library's thumbnails together, shown and staged, so a restart gets no new
  allowance. Only `--budget` leaves disk for the service. Otherwise staging may take all that's
  free.
- An album that can't be measured could be taking all of the budget, so with `--budget` every album
  is kept until it can be. Without `--budget`, only that album is kept.
- A file counts as its size rounded up to 4 KiB, plus a little for its name, and a folder as 4 KiB.
- One file with the same name in `thumbnails/` and in the staging folder counts its size once and
  its name twice, with or without `--carry-over`. Other hard links count in full for each name.
- A `kept` line gives the room that the album needs once what it had staged is removed.
- A library that's already over its budget switches nothing, since staging would take it further.
- What a link leads to isn't counted toward the budget. A sparse file counts at its full size, and a
  folder of over 64 PiB can't be measured.
- An album is measured as the run starts, and again at its own turn. Thumbnails that the service
  adds to it at other times aren't counted until it's next measured.
- The service can't pause or share a lock. A picture that arrives during the last check loses the
  thumbnail that the service made for it, until the next run.
- When not all fit, as many albums as possible are switched, so several small ones are preferred to
  one large one.
- The albums that grow are chosen once those that shrink have had their turns. If one that was
  chosen then fails, its room goes to whichever others still fit.
- The plan assumes that the library is on one disk. Each album's own disk is checked at its turn.
- Every folder in the library but `lost+found` is an album, and one without `originals/` is reported
  as kept.
- With `--album`, the other albums' thumbnails, shown and staged, are still measured as the run
  starts. They count toward the budget and in a dry run's `thumbnails take` line. One that can't be
  measured holds up a budget as usual, though it gets no line.
- `--album` takes the next argument as a name even if it begins with a dash. A name has to match the
  library's listing exactly, even on a disk that ignores case. Names are checked once the run has
  the library's lock, so a library that's missing or in use is reported first.
- Albums and originals whose names begin with a dot are ignored. Anything else in `originals/` has
  to be a picture. No link inside the library is followed, so such an album or picture is
  unreadable.
- A picture is a binary PPM (P6) with 8 bits a channel.
- If a creator chose no focal point, the picture's middle is used. One that is malformed, given
  twice, outside its picture or for a picture that isn't there keeps the album, since a guess could
  crop out what the creator chose.
- An album with no pictures and anything in `thumbnails/` is treated like one with an unreadable
  picture, since its originals may not be mounted. One with neither gets an empty `thumbnails/`.
- Without `--carry-over`, an album is made whole even if just one picture has changed since it was
  last switched.
- With it, a shown regular file that has a new name and is right is carried over, unless a separate
  finished copy is staged, or it has a hard link other than its own name in the staging folder. One
  with such a link is made again even if a killed run had already carried it.
- A thumbnail that a killed run or an earlier try carried, and that's still shared and right, counts
  as carried over with the option, and as reused without it.
- An album has changed if a carried thumbnail is rewritten, replaced or removed before the last
  check, even in a run without the option. With the option, a new hard link to one is a change too.
  New permissions aren't, and the file keeps them.
- If the disk or the user's rights refuse a link, the album goes without the option for the rest of
  the run. That try's links are removed, and the run is planned again before any other album's turn.
  That spends no try, and a dry run doesn't foresee it. A link that fails because the disk is full
  or faulty keeps the album, as a write would.
- An album whose pictures or focal points change while it's being staged is tried again at once,
  before any other, and reuses the finished thumbnails that are still right. New permissions or a
  new hard link count as a change to a picture. The album gets one line, with its last try's counts.
- An album that changes in three tries of one run is kept. One that now has an unreadable picture or
  a bad focal point is kept for that reason. One that no longer fits is planned again, and waiting
  for room neither spends a try nor gives one back.
- No other failure gets a second try, even if the album has changed as well. So an album is kept if
  its staging folder has lost a file or gained one.
- An album that changes while the run first reads it is read again, up to three times in all, and
  then kept. Those readings don't count as tries.
- What was staged for an album that ends up kept is removed. So is all that a killed run staged, if
  more albums can switch without it. A run without `--carry-over` can't carry a file again, so it
  also weighs removing all but the staging folders that have carried files. It tries no other
  mixture. With `--album`, all this goes for just the named albums, so one is kept even if removing
  what the others staged would make room for it.
- A new `thumbnails/` has the permissions that the old one has when the staging ends, and a
  thumbnail has those of the old one with its name. That's the mode, group and ACLs, and under root
  the owner.
- A thumbnail with no old regular file of its name gets the permissions of its picture's old
  thumbnails, as they are when the staging ends. Those are the regular files named `LABEL.NAME`, for
  any valid label. It gets the bits of the mode that they all have. If they differ in owner, group
  or ACL, the album is kept, which a dry run doesn't foresee. What `chmod` changes in an ACL counts
  as the mode. If the picture has no old thumbnails, it gets what any new file there would.
- A staged thumbnail has those permissions from the start, and keeps them if the old thumbnails are
  removed before the switch. If they disagree when it's made, it starts as the converter's alone.
- An album is kept if the user who runs the converter can't read those permissions, or can't keep a
  group that matters to them. So is one whose `thumbnails/` is sticky and open to all, like /tmp, if
  a thumbnail there that has to be made again is a stranger's. So is one with a separate staged file
  that needs new permissions and has another hard link. With `--carry-over`, so is one with a shown
  thumbnail of the right name and size that can't be read.
- A thumbnail is always exactly the size that was asked for, so a small picture is enlarged. Its
  pixels are averages of the stored values, with no gamma correction.
- A picture's sides are at most 16,777,216 and a thumbnail's at most 10,000. A PPM header has to end
  within 4,096 bytes, and nothing may follow the pixels.
- A label has only ASCII letters, digits, `-` and `_`. An album is kept if `LABEL.NAME` is too long
  a name for the disk, which a dry run doesn't foresee.
