# Reviews

## 2027-01-09, at 31ea72a
Two small bugs, both in saving. None was found in the model, the lists, the scripts or the pictures.

### Bugs
**1. An unreadable file whose name the film doesn't need costs the old film, and no new one is
saved.**
- Input: run `out --frames 3`. Add someone else's picture as out/frame-0500.svg, with mode 000. Run
  `out --frames 3` again.
- Right answer: exit 0, with the film replaced and that file left alone, as it is when it can be
  read. README.md says that a run needs only timelapse.svg and the names of the frames that it will
  save. Even under a needed name, such a file only gets a refusal, and the old film stays.
- What happened: timelapse.svg and all three old frames were removed. The run then exited with 1 and
  `couldn't save the frames: "out/frame-0500.svg": access is denied`. Only that file was left.
- This was seen by running `main` on the tests' simulated disk, set up as in "a name that's taken in
  other letters, or by a file that can't be read, is refused". The review ran as root, which can
  read any real file.

**2. A folder whose path ends in `/.` can't be saved to.**
- Input: `out/. --frames 2`, whether or not out exists. `./.` and `"$PWD/."` do the same, and a
  script gives these when its `"$base/$folder"` has `.` for the folder.
- Right answer: exit 0, with the film in out, as for `.`, `out/./` and `out/sub/..`.
- What happened: exit 1, with `couldn't save the frames: "(an invalid path, such as one with a name
  that's empty, . or .., or contains a slash)": the path or the operation is invalid`. An old film
  stays, but a folder that wasn't there is made, and left empty.

### For the owner to decide
README.md or NOTES.md already names each of these, and each was seen.
- **Most tags that the ticket allows are refused.** The usual animal can't take 16 g on any date,
  though the message suggests a later one. It can't take 1 g before 2026-09-06, or even 0.001 g
  before 2021-01-03. `--chambers 2 --tag 2029-02-10:16` is refused too, though that lesson ends in
  2020.
- **A retouched frame is removed with no warning, even under another number.** A frame that was
  edited and renamed frame-2028.svg was gone after `--frames 1`, which doesn't need that name.
- **A file that's saved over an old frame while a run is removing them can be lost.** A program that
  did so as fast as it could lost 218 of 12,000 files. A person is very unlikely to.

### What was tried
- 1,200 runs with random calendars, hatching dates (month ends, and the years 2 to 9950), coils,
  tags and lessons, against a separate model written for the review. All 338 lists, 364 scripts and
  498 refused tags agreed. Every SVG parsed, and had the tag's words just while it was on.
- Each option's edges, malformed and repeated values, and seasons too long to end.
- A tagged film of every week is the untagged one, byte for byte, until the tag goes on.
- Folders with odd names, reached by a link, or inside another film's. Links, a pipe, a folder and
  empty or cut files under frames' names. Four runs at once, kills partway, and a full or closed
  standard output.
- The longest life: a lesson of 1,255 frames took 16 s, and a film of 1,089 took 13 s.
- Five frames in Chromium, with the four corners of the coil's range and a 20% chart among them, and
  the start of a lesson's player.
- Not tried: a real disk that ignores case or has no locks, other browsers, or playing a long film.
