# Reviews

## 2027-01-08, at 2e200af

### What was tried
The built program, as root, on ext4 and tmpfs. A disk that's really full, a power cut and an
ordinary user weren't tried. Kills at chosen calls, faults and delays came from `strace -e inject`.

- 1,200 random libraries, each through six rounds of edits, kills, tight budgets, `--album` and
  `--carry-over`. Albums were all old or all new, with a fresh conversion's bytes and within the
  budget. Those not named were unchanged, and dry runs foretold the real ones.
- 900 crops and their pixels, against a separate calculation.
- Names that aren't UTF-8 or look like options, CRLF and a BOM, dates in 1906 and 2445, pipes, links,
  odd modes, a picture cut short, an album inside an album, and a thumbnail as an original.
- Four kinds of kill, a 70 s pause, a second run, disk faults, and a service that's busy in
  `thumbnails/`. An album of 20,000 pictures, and a library of 40,000 albums.

### Bugs

**1. A picture that's made private seconds before the last check gets a public thumbnail, for good.**

Convert an album of 20,000 pictures with `--size s=160x160 --size c=320x180`. Run it again with
`--size t=32x32 --carry-over` added. Soon after the last new file appears in the staging folder,
`chmod 600` both shown thumbnails of the first picture.

- Right: its `t` thumbnail is 600, by rule 8 of NOTES.md. README.md excuses only a change during the
  last check, "0.3 s with 40,000 carried thumbnails".
- Seen: `switched`, exit 0, with `s` and `c` at 600 and `t` at 644. That happened in all five runs,
  with the `chmod` from 2.1 to 5.5 s before the switch. The next run says `up to date`, and leaves it.
- It doesn't need `--carry-over`. In a run that reused 39,031 thumbnails after a kill, a `chmod 600`
  0.9 s before the switch was undone, and the same two names were 644 again.

This shows it with two pictures and one slow sync, which comes before the last check begins:

    mkdir -p lib/a/originals
    for n in p q; do printf 'P6 1 1 255\nrgb' > lib/a/originals/$n.ppm; done
    rethumb lib --size s=2x2
    strace -f -o /dev/null -P "$PWD/lib/a/.thumbnails.staged/s.q.ppm" \
      -e inject=fsync:delay_enter=3s rethumb lib --size s=2x2 --size m=1x1 --carry-over &
    sleep 1; chmod 600 lib/a/thumbnails/s.p.ppm; wait
    stat -c '%a %n' lib/a/thumbnails/?.p.ppm    # m.p.ppm is 644, and should be 600

**2. `--carry-over` takes minutes in a large library whose links are refused.**

Convert 40,000 albums of one 4x4 picture with `--size s=2x2`. Run it again with
`--size m=1x1 --carry-over` added, under
`strace -f --seccomp-bpf -e trace=linkat -e inject=linkat:error=EPERM`.

- Right: about as long as without the option, since each album then goes on without it. That took
  27 s under the same `strace`.
- Seen: 462 s, of which 418 s were user time. The thumbnails were all made. Twice the albums take
  three to five times as long: 9 s for 5,000, 29 s for 10,000 and 97 s for 20,000. The owner's 41
  albums wouldn't notice.

**3. README.md had lost the start of its `--budget` entry,** so the rest read as part of `--album`.
The commit after this one puts it back.

### Gaps for the owner to decide
Each was seen, and follows from README.md or NOTES.md.

- **A staged copy stays public after a kill.** I killed a run, and then made `thumbnails/` 700 and its
  file 600. The copy in `.thumbnails.staged/` stayed 644 in a 755 folder until the next run.
- **A private original with no old thumbnails gets public ones.** One of mode 600, in an
  `originals/` of 700, got 644. Under root the new `thumbnails/` is also root's and 755, even in an
  album that the service owns, so the service can't add to it.
- **Only an album with no originals at all is protected.** With four of five missing, as in a restore
  that's half done, their thumbnails were deleted, with exit 0. So was `thumbnails/.htaccess`.
- **A passing problem throws away all that a killed run staged.** One half-written upload did. So did
  an album that couldn't be measured and wasn't named, and the `kept` line didn't say which it was.
- **More staged work can be discarded than is in the way.** Two albums each had 8 of 10 thumbnails
  staged. With `--budget 140000` both lost them, though dropping one's would have let the other in.
- **With `--album`, another album's leftovers can use up the budget.** After a kill in b's clean-up,
  `--album a` said only that the library was over its budget. A run without `--album` switched a.
- **A library that's over its budget can't shrink.** An album that needed 8 KB to free 1 MB was kept
  under `--budget 500K`.
- **What the service does at the last moment is missed, with exit 0.** An upload lost its thumbnail, a
  rewritten carried thumbnail was shown, and a retouched picture got a stale one. A megabyte that
  arrived in a new album during the run wasn't counted against `--budget 100K`.

## 2027-01-08, second review, at 3a37f5d

The code is as it was, so bugs 1 and 2 above are still open.

### What was tried
The built program, on ext4 and tmpfs. An ordinary user was imitated by root with no capabilities. A
disk that's really full and a power cut weren't tried.

- `--album` runs, with and without `--carry-over`, stopped at each of 437 or 517 file calls in turn.
  There the album was renamed, replaced, deleted or backed up by `cp -al`, one of its three folders
  was replaced or removed, a picture or a focal point changed, or the call failed. No album was mixed.
- Read-only, sticky, immutable and strangers' thumbnails, and folders 3,000 deep in `thumbnails/`.
- Every byte in the names of albums, pictures and focal points, many spellings of the arguments, few
  file descriptors, and an output that's closed or full.
- Four 10000x10000 thumbnails (2.3 GB of memory), and 10,000 albums that each fail under a tight
  budget (6 s).

### Bugs

**1. An album that's renamed early in a run drops out of the budget, and the library goes over it.**

    mkdir -p lib/{big,trip,new}/originals
    { echo 'P6 4000 3000 255'; head -c 36000000 /dev/urandom; } > one.ppm
    for i in $(seq 100); do
      ln one.ppm lib/big/originals/$i.ppm
      for a in trip new; do printf 'P6 1 1 255\nrgb' > lib/$a/originals/$i.ppm; done
    done
    rethumb lib --size s=160x160 --album big --album trip
    rethumb lib --size s=160x160 --budget 20M &
    sleep 0.3; mv lib/trip lib/trip-2026; wait; du -cb lib/*/thumbnails

- Right: `new` is kept, as it is without the `mv`, since it needs 7,791,280 bytes and 5,388,960 are
  left. Nothing was added to the library, and README.md says that no album is switched if one can't
  be measured.
- Seen, six times of six: `kept trip: "lib/trip": no such file or folder`, and then `switched new`.
  The thumbnails take 23,085,488 bytes of a budget of 20,971,520. With `--album big --album new` it's
  the same, but with no line about `trip`, and exit 0.
- The rename can come at any time while the run first reads the albums before `trip`, which is 0.8 s
  here for 3.6 GB in the cache.

**2. An album that's replaced during its staging is reported as switched, and still shows its old
thumbnails.** A restore or a publish by rename does that. With `one.ppm` from above, and no `lib`:

    mkdir -p lib/trip/originals lib/.restored
    for i in $(seq 100); do ln one.ppm lib/trip/originals/$i.ppm; done
    rethumb lib --size s=64x64
    cp -al lib/trip/originals lib/.restored; cp -a lib/trip/thumbnails lib/.restored
    echo '0 0 1.ppm' > lib/.restored/focus.txt
    rethumb lib --size s=160x160 --album trip &
    sleep 0.3; mv lib/trip lib/trip-old; mv lib/.restored lib/trip; wait $!; echo $?
    sed -sn 3p lib/{trip,trip-old}/thumbnails/s.1.ppm; ls -A lib/trip-old

- Right: `trip` is tried again, as it is when just its `originals/` is replaced, or else it's kept
  with exit 1. TICKET.md gives exit 0 for when "each named album has its new thumbnails and was
  cleaned up". README.md excuses only a change during the last check.
- Seen: `switched trip: 100 made, 0 reused` and exit 0, while `trip` still shows 64x64, without its
  new focal point. `trip-old`, which wasn't named, was switched instead (rule 13), and its old
  thumbnails were left in its staging folder with no warning. That happens at any point in the
  staging, and without `--album` too.

**3. An album that's kept for a hard link is said to have a symbolic link.** This is a killed run,
then a backup, and then a picture that's made private:

    mkdir -p lib/a/originals; printf 'P6 1 1 255\nrgb' > lib/a/originals/p.ppm
    rethumb lib --size s=1x1; mv lib/a/thumbnails lib/a/.thumbnails.staged
    mkdir lib/a/thumbnails; echo old > lib/a/thumbnails/s.p.ppm
    cp -al lib backup; chmod 600 lib/a/thumbnails/s.p.ppm; rethumb lib --size s=1x1

- Right: it's kept, as NOTES.md says, and the line gives the reason: a staged file has another name.
- Seen: `kept a: "lib/a/thumbnails/s.p.ppm": it's a symbolic link, which isn't followed`. That's a
  regular file, and the library has no symbolic link. The next run switches the album.

### Gaps for the owner to decide
Each was seen.

- **A private picture goes public if its old thumbnails aren't regular files named `LABEL.NAME`.**
  With `small@2x.p.ppm`, `p.ppm` or `small/p.ppm` at 600, or `s.p.ppm` as a link to a file at 600, the
  new thumbnail was 644. NOTES.md defines it so, though rule 8 reads wider.
- **A run without root takes the thumbnails away from the service's user.** A folder of 770 and a
  file of 640 became the converter's, with exit 0. The service is then shut out, unless it's in their
  group. If the folder is the service's and 755, the album switches, but its old thumbnails can't be
  removed, and every later conversion of it is refused until someone removes them.
- **Extended attributes other than ACLs are treated unevenly.** A stale `user.etag` was copied to the
  new bytes under the same name. A new label got none, and `thumbnails/` lost its own.
- **A log on the full disk gives exit 101,** which README.md doesn't list. With `> /dev/full`, every
  album was still switched and cleaned up.
- **A picture whose name isn't UTF-8 can't have a focal point.** A line for it in focus.txt keeps the
  whole album, with `it isn't UTF-8 text`.
