# Notes

## Rules that must always hold
1. Shell that's already laid down never changes shape or color.
2. A wall is added only when the weight limit is crossed.
3. The living space is never smaller than the animal.
4. Chambers are numbered 1, 2, 3 and so on, and each has exactly one closing date.
5. The animal stays afloat: no week ends with it over its weight limit.
6. A pigment band carries on from where the ring before left it.
7. A folder never holds frames of two films, and has timelapse.svg only when its film is whole. A
   run never saves or removes anything in a folder that has taken its folder's name, and exits with
   0 only if it saved a whole film.
8. A run never changes or removes anything that the tool didn't make, and a refused run changes
   nothing.
9. From the moment that it starts to play, timelapse.svg shows its frames whole and in order,
   beginning with the first, and then repeats. In the usual film, all but the last share 16 seconds
   equally, and the last rests for 4. In a lesson, a too-heavy or sealed frame has 4 seconds, and any
   other has half a second.
10. Every frame's cutaway shows which chamber is the newest, with the same number and date as the
    list.
11. A lesson shows the same life as the usual film: apart from the lesson's words, a growing or
    sealed frame is the very picture that the usual film would give for that date.
12. A frame shows a load over 100% only when it's too heavy or moving, and each wall built in a
    lesson comes after just those four frames.
13. Each frame's date, load and caption are those of its line in the lesson's script.
14. Until a tag goes on, the shell and its chambers are just those of the animal without one.
15. A tag never changes a ring, or the day that the animal is grown.
16. A tag goes on in the first week that ends on or after its date, and stays on. From that week it
    counts in the weight and the load everywhere, and every frame says that it's carried.
17. A tag that a refusal suggests is accepted.

## Other rules that a user would notice
- The usual film runs from hatching until the animal is an adult, so a lean calendar gives a longer
  life and not a smaller shell.
- In a tight coil, a new whorl wraps an older one and hides it from outside, and the camera pulls
  back as the shell grows. Neither counts as a change under rule 1.
- The hatchling is over the weight limit, so chamber 1, the tip, closes on the hatching date.
- A week takes its date and its season from its last day. A chamber has the color of the season in
  which it closed.
- A season's end is found by adding all the months so far to the hatching date, and then all the
  weeks. If that month is too short for the day, its last day is used.
- Widening changes the shape, but not the dates or volumes.
- A hatching date is refused if the animal would still be growing after the year 9999.
- The shell never turns on the screen, so the animal goes around it, and is sometimes upside down.
- The head and tentacles aren't counted in the animal's volume. In a slender coil, the rim can get
  so far ahead that they're hidden for some weeks, until the next wall.
- The newest chamber's number and date are given once: inside it if they fit, which they never do in
  chamber 1, and otherwise at the cutaway's top right. There they're as large as the list's dates,
  and clear of the shells, the animal and other writing. A thin line leads from them to a dot in the
  chamber, and may cross the shell, the animal or an older chamber's label.
- An older chamber that's drawn too small for its date shows just its number, or nothing. The list
  beside the pictures always has both.
- The same options always give the same files.
- A run removes the old film before it saves the new one. So one that fails or is cut short can
  leave just some frames, and no timelapse.svg. What it leaves never causes a refusal.
- A file that has a needed name is also refused if it's a frame that's named timelapse.svg, or a
  player that's named as a frame.
- A file counts as someone else's if reading it is denied. If the disk fails as it's read, the run
  fails, since it may be an old frame (rule 7).
- If someone takes a needed name while a run is saving, their file stays. The run then fails as it
  would on a full disk, with the old film already gone.
- A run waits for any other that's saving in the same folder, and then replaces its film. On a disk
  that has no locks it can't, so rule 7 holds there only for one run at a time.
- A run whose folder has been moved still calls it by the name that was typed, as in `Saved 400
  frames in out`. One that was waiting its turn there replaces the film in the moved folder.
- timelapse.svg shows every frame that's saved, however many there are, and needs them beside it.
  It keeps its pace, so a browser that can't draw that fast drops some.
- A too-heavy or moving frame is partway through its week, so rule 5 doesn't apply to it. The gap
  behind a moving animal has the dark color of the rest of the empty living space.
- A lesson's caption and load are at the top of the frame, between the title and the date, and at
  least half as large again as the list's dates.
- To decide whether a lean season is to blame, the load is compared with the limit that the animal
  would have in a rich week at the size that it is now.
- The numbers in `--chambers` are plain digits, with no sign or spaces. A wrong one gets the message
  `--chambers must be from 2 to 37, like 30 or 30-32`, whose example is 30-31 if the animal has only
  31 chambers. If the option has no value, it's reported as any other would be.
- If an option is given twice, the last one counts. Only a second `--tag` is refused.
- `--frames` with `--chambers` is reported ahead of any other mistake, even in their own values.
- A tag is refused if any wall that it calls for, in its first week or a later one, would leave the
  animal too little living space. That's so even for a lesson that ends before that wall. The run
  exits with 2 and changes nothing, and the message names `--tag` and that wall's date.
- A tag's date can change how many chambers there are. So with `--chambers`, a date is only suggested
  if the animal would then have the lesson's last chamber. A range that's wrong in itself, such
  as `1` or `34-32`, plays no part in the advice.
- A tag's weight has a digit on each side of any point, so `.5` and `6.` are refused. Every wrong
  value gets the same message, which has the ranges of both the date and the weight.
- A tag's words are above the outside view, on the line of its heading.
- The chart's top is at 13%. If a tag takes the load above that, it's the next multiple of 5% that
  holds the life's highest load.
