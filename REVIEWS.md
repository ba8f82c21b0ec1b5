# Reviews

## 2027-01-09, at 31ea72a
Two small bugs, both in saving. None was found in the model, the lists, the scripts or the pictures.

### Bugs
**1. An unreadable file whose name the film doesn't need costs the old film, and no new one is
saved.**
- Input: run `out --frames 3`. Add someone else's picture as out/frame-0500.svg, with mode 000. Run
  `out --frames 3` again.
- Right answer: exit 0, with the film replaced and that file left alone, as it is when it can be
  read. README.md says that a run needs only timelapse.svg and the names of the frames that it will
  save. Even under a needed name, such a file only gets a refusal, and the old film stays.
- What happened: timelapse.svg and all three old frames were removed. The run then exited with 1 and
  `couldn't save the frames: "out/frame-0500.svg": access is denied`. Only that file was left.
- This was seen by running `main` on the tests' simulated disk, set up as in "a name that's taken in
  other letters, or by a file that can't be read, is refused". The review ran as root, which can
  read any real file.

**2. A folder whose path ends in `/.` can't be saved to.**
- Input: `out/. --frames 2`, whether or not out exists. `./.` and `"$PWD/."` do the same, and a
  script gives these when its `"$base/$folder"` has `.` for the folder.
- Right answer: exit 0, with the film in out, as for `.`, `out/./` and `out/sub/..`.
- What happened: exit 1, with `couldn't save the frames: "(an invalid path, such as one with a name
  that's empty, . or .., or contains a slash)": the path or the operation is invalid`. An old film
  stays, but a folder that wasn't there is made, and left empty.

### For the owner to decide
README.md or NOTES.md already names each of these, and each was seen.
- **Most tags that the ticket allows are refused.** The usual animal can't take 16 g on any date,
  though the message suggests a later one. It can't take 1 g before 2026-09-06, or even 0.001 g
  before 2021-01-03. `--chambers 2 --tag 2029-02-10:16` is refused too, though that lesson ends in
  2020.
- **A retouched frame is removed with no warning, even under another number.** A frame that was
  edited and renamed frame-2028.svg was gone after `--frames 1`, which doesn't need that name.
- **A file that's saved over an old frame while a run is removing them can be lost.** A program that
  did so as fast as it could lost 218 of 12,000 files. A person is very unlikely to.

### What was tried
- 1,200 runs with random calendars, hatching dates (month ends, and the years 2 to 9950), coils,
  tags and lessons, against a separate model written for the review. All 338 lists, 364 scripts and
  498 refused tags agreed. Every SVG parsed, and had the tag's words just while it was on.
- Each option's edges, malformed and repeated values, and seasons too long to end.
- A tagged film of every week is the untagged one, byte for byte, until the tag goes on.
- Folders with odd names, reached by a link, or inside another film's. Links, a pipe, a folder and
  empty or cut files under frames' names. Four runs at once, kills partway, and a full or closed
  standard output.
- The longest life: a lesson of 1,255 frames took 16 s, and a film of 1,089 took 13 s.
- Five frames in Chromium, with the four corners of the coil's range and a 20% chart among them, and
  the start of a lesson's player.
- Not tried: a real disk that ignores case or has no locks, other browsers, or playing a long film.

## 2027-01-09, second review, at c5dd7eb
This one looked where the first didn't: at the player and the pictures in a real browser, and at a
folder that changes during a run. It found two more small bugs. The code hasn't changed, so the two
above are still open.

### Bugs
**1. The player runs before its frames have loaded, so the first showing can skip the start.**
- Input: run `out --chambers 29-37`, and open out/timelapse.svg in Chromium.
- Right answer: the frames are shown whole and in order (rule 9), from frame 1. A wait before that
  would be fair.
- What happened: in one of three openings, the window was blank for 14 s, and then began at frame
  14, "Chamber 29 is sealed". All of the building of that chamber was skipped, with its too-heavy
  frame. In another, it showed frame 1, went blank for 14 s, and came back further on.
- The usual film does it too. In two of four openings it was blank for 7 s, and then began near
  frame 50 of 120. README.md's `--chambers 32-34` began at frame 2 or 3 in three of four.
- It depends on timing, and the next time round is right, but a lesson takes minutes to come round.
  This was seen in a screencast of headless Chromium 156, with no GPU.

**2. If a folder is moved aside during a run, the one that takes its name can get two films.**
- Input: start `out --frames 400`. After a second, run `mv out kept`, and at once
  `out --frames 20 --widening 8`.
- Right answer: out holds just one film, and has timelapse.svg only if that's whole (rule 7).
- What happened: in 7 of 13 tries, out held both. In one, it had the second run's 20 frames and
  player, and 193 frames of the first run's shell. The second run exited with 0, and the first with
  1, saying only that timelapse.svg already exists. Otherwise the first run stopped while there was
  no folder, which is fine. So this takes a script, and a person typing would be too slow.
- One run alone can also end with 0 and a player for a film that isn't whole. With
  `mv out kept; mkdir out`, it said "Saved 400 frames in out", which held only 195 to 400. With
  `rm out/frame-*` during the usual film, it said "Saved 120 frames", and about half were missing.

### For the owner to decide
- **A long film takes minutes to open.** README.md gives the memory, but not the wait. On four
  cores, the usual film took 7 s to load, and `--chambers 2-37` took 44 to 69 s and 4 GB. The
  longest film, `--calendar lean:1w --frames 1089`, took over 4 minutes and 12 GB.

### What was tried
- 629 frames from 55 runs with random coils, calendars, tags and lessons, measured with Chromium's
  own letters and shapes. No words outside the shells overlapped or left the frame, and no shell
  left its panel. All 3,839 chamber labels were upright and inside their own chamber, and each
  line's dot was in the newest. The check did catch a caption and labels that were moved on purpose.
- Eight coils by eye, at hatching and at five years.
- The player once loaded: order, the last frame's rest and the loop, one frame, 1,089 frames, 76
  places in a lesson of 598, and reloading after the film is replaced.
- Folders with `/./`, `..`, a newline or bytes that aren't UTF-8 in their paths, and files with such
  bytes or near-miss frame names inside. A hard-linked backup, and limits on file size and open files.
- A calendar of 14,000 seasons, hatching in the year 0, and README.md's figures for the usual
  animal's tag (6.5 g on every week from 2026, and 15 g when it's grown).
- Not tried: other browsers or fonts, a browser with a GPU, or a real disk that ignores case or has
  no locks.
