# A shell adds rooms

Grows a coiled shell from its rim, a ring each week, and saves a time-lapse of it as SVG frames. Each
frame shows the outside, a cutaway with the animal and its dated chambers, and a chart of weight
against buoyancy. If the newest chamber has no room for its number and date, they're written beside
the cutaway, with a line to it. The list of chambers is also printed.

Build it with `stet build`, which writes tmp/main. Then:

    tmp/main nautilus
    tmp/main rams-horn --widening 2.2 --tightness 10
    tmp/main famine --calendar rich:60m,lean:24m --hatched 1990-06-01 --frames 30
    tmp/main lesson --chambers 32-34
    tmp/main tagged --tag 2028-06-01:6.5

The first writes nautilus/frame-0001.svg to frame-0120.svg, about 36 MB in all. Open
nautilus/timelapse.svg in a browser to play them.

A run replaces the film that's in its folder. It needs the name timelapse.svg, and those of the
frames that it will save. If one is taken by something that the tool didn't make, even an empty
file, a folder or a link, the run is refused and changes nothing. It names timelapse.svg if that's
taken, and otherwise the lowest such frame. A plain file counts as the tool's if it begins as its
frames do or, for timelapse.svg, as its player does. So a frame that you've retouched can still be
replaced or removed: keep it in another folder.

| Option | Default | Meaning |
|-|-|-|
| `--widening` | 3 | How many times wider the shell gets in each turn, from 1.2 to 10. |
| `--tightness` | 70 | From 0 to 100. Below 50 the whorls stand apart, and above 50 each wraps the last. |
| `--calendar` | rich:8m,lean:4m | Seasons in weeks (`w`) or months (`m`). They start at hatching, and repeat. |
| `--hatched` | 2020-03-01 | The day that the animal hatches. |
| `--frames` | 120 | How many frames, up to one for each week. With 1, it's just the adult. |
| `--chambers` | | Saves a lesson on one chamber or a range, from 2 to the animal's last. Not with `--frames`. |
| `--tag` | | Straps on a tracking tag, as `DATE:GRAMS`. Only one. |

It exits with 2 for a wrong option, with 1 if it's refused or can't save the frames, and with 101 if
it saved them but can't print the list or the script.

A browser holds every frame in memory to play them. Chromium takes about 1 GB for the usual 120, and
3.5 GB for 468.

## Lessons
`--chambers 33` saves a lesson on how that chamber was built, in place of the usual film. It's the
same animal, and either kind of film replaces the other. It runs from the sealing of the chamber
before its first to the sealing of its last. A week without a wall has one frame. A week with a wall
has five: the animal is too heavy, moves forward in three steps, and seals the chamber.

Each frame has a caption, which says why the animal is too heavy when it is, and gives its load as a
share of that week's limit, rounded up. The player rests for 4 seconds on a too-heavy or sealed
frame, and shows any other for half a second. In place of the list of chambers, a script is printed:

    frame  date        load  caption
        1  2027-09-04    0%  Chamber 32 is sealed. The animal is weightless.
        2  2027-09-11   12%  The animal grows, and adds a ring.
      ...
       10  2027-11-06  132%  Too heavy: a lean season has weakened the animal.
       11  2027-11-06  132%  The animal moves forward.

## Tracking tags
`--tag 2028-06-01:6.5` straps on a tag that weighs 6.5 g in water, in the usual film or a lesson. It
goes on in the first week that ends on or after that date, and stays on. It adds to the weight and
the load, so walls can come sooner, but the animal grows just as it would have. The tag isn't drawn,
but each frame says `carrying a 6.5 g tag` while it's on. If it takes the load above the chart's top,
the whole life has a larger scale. A lesson blames the tag for a wall in the week that it goes on,
if the rest of the load was within the limit.

The weight is from 0.001 to 100 g, with up to three decimals. The date is after the hatching day, and
no later than the last day of the animal's last week.

**A tag that's too heavy to float is refused.** A larger chamber takes more of the living space, and
the animal has to fit in what's left. There's room for a wall with a tag of about 0.4 g for each
100 ml of the animal up to tightness 50, 2.2 g at 70, and 4.9 g at 100. For the usual animal that's
6.5 g from April 2028, and 15 g when it's grown. What counts is the animal's size at each wall, so
a heavier tag can be carried for as long as it needs no wall.

## The model
The numbers are made up for teaching, to give something like a nautilus.

- The animal grows from 0.014 ml to 700 ml, by 3% in a rich week and 1% in a lean one. Each week's
  ring adds half as much room again as the animal gained. Lean rings are narrow and gray.
- In water, a ring weighs 0.26 g for each ml that it adds, or as little as 0.23 g in a tight coil,
  which borrows the wall of the whorl before. Flesh weighs 0.05 g for each ml. A chamber lifts 1 g
  for each ml, and its wall weighs a ninth of that.
- The *load* is the weight less the lift. Its limit is what the animal can hold up by swimming:
  0.11 g for each ml of its body in a rich season, and 0.07 g in a lean one.
- When the load is over the limit, the animal moves forward and builds a wall, just far enough
  along to make it weightless again.

## What's proved
These hold in the model (src/shell.stet), for every run of seasons, every coil and any tag:

- Growing never changes or removes a ring, its pigment or a chamber that's already there.
- A week is refused just when it needs a wall that would leave too little living space, which never
  happens without a tag. That the command then exits with 2 and changes nothing is only tested.
- Any other week adds one wall if it takes the load over the limit, and none otherwise. The load
  counts the tag. The wall leaves the animal weightless, and the weighing that's kept for the chart
  is the one that decided on it.
- No week ends with the load over the limit, or with more lift than weight.
- The living space is never smaller than the animal, and the animal never moves out of it.
- Chambers are numbered from 1 with no gaps. Each has one closing date, the day of its wall, which
  is later than that of the one before.
- Each pigment band that's still on the shell goes on in the next ring from just where it ended,
  and a new one can only come in over the outer edge.
- The animal grows by 3% or 1%, a ring adds half as much room again and weighs in proportion to
  it, and a wall weighs a ninth of what its chamber lifts, each rounded to a whole nanoliter or
  microgram.

Beyond the model:

- The adult has one ring for each week since hatching, dated that week's last day, and it stops
  growing in the week that it reaches 700 ml.
- A tag is carried in just the weeks that end on or after its date. Until then, the shell and its
  chambers are just those of the animal without one. It never changes a ring, or the day that the
  animal is grown.
- A tag's date is only accepted if it's after the first day that it's checked against, and no later
  than the last. That those are the animal's own, and reading the weight, are only tested.
- The top of the chart's scale is at or above each of a life's loads, and is 13% just when that holds
  them all. Drawing to that scale is only tested.
- The weeks that are chosen for frames are in order, with none twice, and end on the last. There
  are as many as were asked for, up to one for the hatching and each week.
- The shell that's handed to the film has the weight for each ml that its coil gives. What that
  weight is for each tightness is only tested.
- The stretch of the coil that the body is drawn in holds just the animal's volume, and lies
  between the last wall and the rim.
- A lesson has one scene for a week without a wall, and five for a week with one: too heavy, three
  moving and sealed. The last has the shell as that week leaves it. The other four have the week's
  date, rim, animal and tag, and only the old chambers. In them the animal's back is none, a third,
  two thirds and all of the way to the new wall, to the nanoliter. Which weeks a lesson covers is
  only tested.
- A scene's load is its share of the limit, rounded up. It's over 100% just when the animal is too
  heavy or moving, and 0% when it's sealed.
- A tag is blamed for a wall just when it went on that week, and the load without it was within the
  limit. Otherwise a lean season is blamed just when it follows a rich week, and a rich week's limit
  would have allowed the load. The captions' words are only tested.
- A file is only removed after a check has said that it's the tool's, and only renamed if this run
  saved it. Files are only saved by calls that won't replace anything. That the check knows the
  tool's files from others is only tested.
- Nothing is removed or saved until the check of the film's names has passed, and nothing is saved
  until the step that removes the old film has finished. That those two find every name that's
  taken, and every old frame, is only tested.

The proofs are about volumes, weights and dates, and stop where those become shapes or text. They
don't say that a run finishes, or that it can't panic.

## What's only tested
The pictures are tested on eight shells, which include the corners of the options' ranges and one
with a heavy tag, at six ages each, and partway through some weeks that have a wall. The tests read
each frame's SVG back (src/picture.tests), apply its styles, gradients and transforms, and look at
what's on top at chosen points. They check that:

- Old shell keeps its shape and color from frame to frame.
- Rings, bands, chambers and walls are where the model has them, and can be seen, unless a later
  whorl wraps them. Bands meet at every seam, and no wall covers another chamber.
- The body is drawn inside the living space, with the head on its front. The head and tentacles only
  leave the shell by its opening, which is also tested on coils drawn from the whole range.
- A label fits in its own chamber, and it and the list beside it have the right number and date.
- The newest chamber has its number and date once, inside it or at the end of a line from it, in
  words that are clear of all else. That's also tested on coils, calendars and ages drawn at random.
- The readout and the chart give the model's numbers, and the ruler is to scale. The chart marks a
  wall just where the load crosses the limit, once that wall is built.
- A wall's five frames have one date, ring and camera. The animal and its head move by thirds, with
  living space behind them, and the new chamber isn't drawn, listed or counted until it's sealed.
- A lesson's caption and load are large enough, and clear of all else by an estimate of each
  letter's width. That's tested on four coils.
- So are a tag's words, which are there just while it's on. That's also tested on coils and tags
  drawn at random.

That reader isn't a browser. It stops at any SVG that it doesn't know, so teach it what you add. It
doesn't blend see-through paint or lay out letters.

These are only tested too:

- The printed list, against a plain version of the model above, for several coils and calendars,
  and for tags drawn at random.
- That the saved frames are those of the chosen weeks and options, and agree with the printed list.
- A lesson's script, against a plain version of its rules, for calendars, ranges and tags drawn at
  random.
- That a lesson's saved frames have the date, load and caption of their lines, and that a growing or
  sealed one is the usual film's picture for its date, byte for byte, apart from those words.
- That timelapse.svg shows its frames whole and in order, and then repeats: at a lesson's pace, or
  else all but the last in 16 seconds and the last for 4. A second reader (src/playback.tests) plays
  it, and not a browser.
- Reading the calendar, and finding each week's season.
- The coil's geometry.
- The options, and saving and removing files.
- That a kill, a power cut, a failing disk or a second run never leaves two films mixed, or causes
  a refusal.

Checking a file and removing it are two steps. So if another program saves over one of the old
film's files in the instant between them, what it saved is lost.

That each week comes after the last and begins with the animal against its wall, that an adult grows
no more, that a tag keeps its weight, and that a moving animal has room, is also checked at run time.
