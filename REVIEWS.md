# Reviews

## 2027-01-08, at 2e200af

### What was tried
The built program, as root, on ext4 and tmpfs. A disk that's really full, a power cut and an
ordinary user weren't tried. Kills at chosen calls, faults and delays came from `strace -e inject`.

- 1,200 random libraries, each through six rounds of edits, kills, tight budgets, `--album` and
  `--carry-over`. Albums were all old or all new, with a fresh conversion's bytes and within the
  budget. Those not named were unchanged, and dry runs foretold the real ones.
- 900 crops and their pixels, against a separate calculation.
- Names that aren't UTF-8 or look like options, CRLF and a BOM, dates in 1906 and 2445, pipes, links,
  odd modes, a picture cut short, an album inside an album, and a thumbnail as an original.
- Four kinds of kill, a 70 s pause, a second run, disk faults, and a service that's busy in
  `thumbnails/`. An album of 20,000 pictures, and a library of 40,000 albums.

### Bugs

**1. A picture that's made private seconds before the last check gets a public thumbnail, for good.**

Convert an album of 20,000 pictures with `--size s=160x160 --size c=320x180`. Run it again with
`--size t=32x32 --carry-over` added. Soon after the last new file appears in the staging folder,
`chmod 600` both shown thumbnails of the first picture.

- Right: its `t` thumbnail is 600, by rule 8 of NOTES.md. README.md excuses only a change during the
  last check, "0.3 s with 40,000 carried thumbnails".
- Seen: `switched`, exit 0, with `s` and `c` at 600 and `t` at 644. That happened in all five runs,
  with the `chmod` from 2.1 to 5.5 s before the switch. The next run says `up to date`, and leaves it.
- It doesn't need `--carry-over`. In a run that reused 39,031 thumbnails after a kill, a `chmod 600`
  0.9 s before the switch was undone, and the same two names were 644 again.

This shows it with two pictures and one slow sync, which comes before the last check begins:

    mkdir -p lib/a/originals
    for n in p q; do printf 'P6 1 1 255\nrgb' > lib/a/originals/$n.ppm; done
    rethumb lib --size s=2x2
    strace -f -o /dev/null -P "$PWD/lib/a/.thumbnails.staged/s.q.ppm" \
      -e inject=fsync:delay_enter=3s rethumb lib --size s=2x2 --size m=1x1 --carry-over &
    sleep 1; chmod 600 lib/a/thumbnails/s.p.ppm; wait
    stat -c '%a %n' lib/a/thumbnails/?.p.ppm    # m.p.ppm is 644, and should be 600

**2. `--carry-over` takes minutes in a large library whose links are refused.**

Convert 40,000 albums of one 4x4 picture with `--size s=2x2`. Run it again with
`--size m=1x1 --carry-over` added, under
`strace -f --seccomp-bpf -e trace=linkat -e inject=linkat:error=EPERM`.

- Right: about as long as without the option, since each album then goes on without it. That took
  27 s under the same `strace`.
- Seen: 462 s, of which 418 s were user time. The thumbnails were all made. Twice the albums take
  three to five times as long: 9 s for 5,000, 29 s for 10,000 and 97 s for 20,000. The owner's 41
  albums wouldn't notice.

**3. README.md had lost the start of its `--budget` entry,** so the rest read as part of `--album`.
The commit after this one puts it back.

### Gaps for the owner to decide
Each was seen, and follows from README.md or NOTES.md.

- **A staged copy stays public after a kill.** I killed a run, and then made `thumbnails/` 700 and its
  file 600. The copy in `.thumbnails.staged/` stayed 644 in a 755 folder until the next run.
- **A private original with no old thumbnails gets public ones.** One of mode 600, in an
  `originals/` of 700, got 644. Under root the new `thumbnails/` is also root's and 755, even in an
  album that the service owns, so the service can't add to it.
- **Only an album with no originals at all is protected.** With four of five missing, as in a restore
  that's half done, their thumbnails were deleted, with exit 0. So was `thumbnails/.htaccess`.
- **A passing problem throws away all that a killed run staged.** One half-written upload did. So did
  an album that couldn't be measured and wasn't named, and the `kept` line didn't say which it was.
- **More staged work can be discarded than is in the way.** Two albums each had 8 of 10 thumbnails
  staged. With `--budget 140000` both lost them, though dropping one's would have let the other in.
- **With `--album`, another album's leftovers can use up the budget.** After a kill in b's clean-up,
  `--album a` said only that the library was over its budget. A run without `--album` switched a.
- **A library that's over its budget can't shrink.** An album that needed 8 KB to free 1 MB was kept
  under `--budget 500K`.
- **What the service does at the last moment is missed, with exit 0.** An upload lost its thumbnail, a
  rewritten carried thumbnail was shown, and a retouched picture got a stale one. A megabyte that
  arrived in a new album during the run wasn't counted against `--budget 100K`.
