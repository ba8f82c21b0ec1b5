# A shell adds rooms

Grows a coiled shell from its rim, a ring each week, and saves a time-lapse of it as SVG frames. Each
frame shows the outside, a cutaway with the animal and its dated chambers, and a chart of weight
against buoyancy. If the newest chamber has no room for its number and date, they're written beside
the cutaway, with a line to it. The list of chambers is also printed.

Build it with `stet build`, which writes tmp/main. Then:

    tmp/main nautilus
    tmp/main rams-horn --widening 2.2 --tightness 10
    tmp/main famine --calendar rich:60m,lean:24m --hatched 1990-06-01 --frames 30
    tmp/main lesson --chambers 32-34
    tmp/main tagged --tag 2028-06-01:6.5

The first writes nautilus/frame-0001.svg to frame-0120.svg, about 36 MB in all. Open
nautilus/timelapse.svg in a browser to play them.

A run replaces the film that's in its folder. It needs the name timelapse.svg, and those of the
frames that it will save. If one is taken by something that the tool didn't make, even an empty
file, a folder or a link, the run is refused and changes nothing. It names timelapse.svg if that's
taken, and otherwise the lowest such frame. A plain file counts as the tool's if it begins as its
frames do or, for timelapse.svg, as its player does. So a frame that you've retouched can still be
replaced or removed: keep it in another folder. A file that can't be read counts as someone else's.
It's left alone, and only stops a run that needs its name.

A run opens its folder once, and keeps to it. If the folder is moved, the run finishes in the moved
folder, and leaves alone any other that takes the name. It only opens the folder after it has worked
out the animal's life, so one that takes the name in that first instant is the one that it uses.

After saving its last frame, a run reads them all back. If one has been removed or changed, it stops:
it exits with 1, says `couldn't save the frames` and why, prints no list or script, and saves no
timelapse.svg. It can't notice a frame that's lost in the instant between being read back and the
saving of timelapse.svg.

| Option | Default | Meaning |
|-|-|-|
| `--widening` | 3 | How many times wider the shell gets in each turn, from 1.2 to 10. |
| `--tightness` | 70 | From 0 to 100. Below 50 the whorls stand apart, and above 50 each wraps the last. |
| `--calendar` | rich:8m,lean:4m | Seasons in weeks (`w`) or months (`m`). They start at hatching, and repeat. |
| `--hatched` | 2020-03-01 | The day that the animal hatches. |
| `--frames` | 120 | How many frames, up to one for each week. With 1, it's just the adult. |
| `--chambers` | | Saves a lesson on one chamber or a range, from 2 to the animal's last. Not with `--frames`. |
| `--tag` | | Straps on a tracking tag, as `DATE:GRAMS`. Only one. |

It exits with 2 for a wrong option, with 1 if it's refused or can't save the frames, and with 101 if
it saved them but can't print the list or the script.

The player waits on frame 1, or a blank, until every frame has loaded. **A long film can take minutes
to open.** Chromium takes about 10 seconds and 1 GB of memory for the usual 120 frames, 40 seconds
and 3.5 GB for 468, and over 4 minutes and 12 GB for the longest film. The wait needs a script, so a
browser that has them turned off starts playing without it.

## Lessons
`--chambers 33` saves a lesson on how that chamber was built, in place of the usual film. It's the
same animal, and either kind of film replaces the other. It runs from the sealing of the chamber
before its first to the sealing of its last. A week without a wall has one frame. A week with a wall
has five: the animal is too heavy, moves forward in three steps, and seals the chamber.

Each frame has a caption, which says why the animal is too heavy when it is, and gives its load as a
share of that week's limit, rounded up. The player rests for 4 seconds on a too-heavy or sealed
frame, and shows any other for half a second. In place of the list of chambers, a script is printed:

    frame  date        load  caption
        1  2027-09-04    0%  Chamber 32 is sealed. The animal is weightless.
        2  2027-09-11   12%  The animal grows, and adds a ring.
      ...
       10  2027-11-06  132%  Too heavy: a lean season has weakened the animal.
       11  2027-11-06  132%  The animal moves forward.

## Tracking tags
`--tag 2028-06-01:6.5` straps on a tag that weighs 6.5 g in water, in the usual film or a lesson. It
goes on in the first week that ends on or after that date, and stays on. It adds to the weight and
the load, so walls can come sooner, but the animal grows just as it would have. The tag isn't drawn,
but each frame says `carrying a 6.5 g tag` while it's on. If it takes the load above the chart's top,
the whole life has a larger scale. A lesson blames the tag for a wall in the week that it goes on,
if the rest of the load was within the limit.

The weight is from 0.001 to 100 g, with up to three decimals. The date is after the hatching day, and
no later than the last day of the animal's last week.

**A tag that's too heavy to float is refused.** A larger chamber takes more of the living space, and
the animal has to fit in what's left. There's room for a wall with a tag of about 0.4 g for each
100 ml of the animal up to tightness 50, 2.2 g at 70, and 4.9 g at 100. For the usual animal that's
6.5 g from April 2028, and 15 g when it's grown. What counts is the animal's size at each wall, so
a heavier tag can be carried for as long as it needs no wall.

The refusal suggests the earliest later day that would take the same weight with the same other
options, as in `so try 2026-09-06:1`. If there's none, it says to try a lighter tag.

## The model
The numbers are made up for teaching, to give something like a nautilus.

- The animal grows from 0.014 ml to 700 ml, by 3% in a rich week and 1% in a lean one. Each week's
  ring adds half as much room again as the animal gained. Lean rings are narrow and gray.
- In water, a ring weighs 0.26 g for each ml that it adds, or as little as 0.23 g in a tight coil,
  which borrows the wall of the whorl before. Flesh weighs 0.05 g for each ml. A chamber lifts 1 g
  for each ml, and its wall weighs a ninth of that.
- The *load* is the weight less the lift. Its limit is what the animal can hold up by swimming:
  0.11 g for each ml of its body in a rich season, and 0.07 g in a lean one.
- When the load is over the limit, the animal moves forward and builds a wall, just far enough
  along to make it weightless again.

## What's proved
The proofs are about the model's volumes, weights and dates, and the order in which files are
handled. It's only tested that the options reach the model as you typed them, and that the frames,
the list and the script show what the model worked out. Nothing proves that a run finishes, or that
it can't crash.

**The shell**, for any seasons, coil and tag:

- Growing never changes or removes a ring, its pigment or a chamber that's already there.
- A week adds one wall if it takes the load over the limit, and none otherwise. The load counts the
  tag, and the wall leaves the animal weightless.
- The one exception is a wall that would leave too little living space, which takes a tag. The life
  stops there. That the command then exits with 2 and changes nothing is only tested.
- No week ends with the load over the limit, or with more lift than weight.
- The living space is never smaller than the animal. That the animal still fits while it moves
  forward in a lesson is checked on every call.
- Chambers are numbered from 1 with no gaps. Each has one closing date, the day of its wall, which
  is later than that of the one before.
- Each pigment band that's still on the shell goes on in the next ring from just where it ended,
  and a new one can only come in over the outer edge.
- The animal grows by 3% in a rich week and 1% in a lean one. A ring adds half as much room again as
  the animal gained, and a wall weighs a ninth of what its chamber lifts. Which weeks are rich is
  only tested.
- A ring weighs what its coil gives for each ml that it adds. What that is for each tightness is
  only tested.
- The adult has one ring for each week since hatching, dated that week's last day. It stops growing
  in the week that it reaches 700 ml.

**Tags:**

- A tag is carried in just the weeks that end on or after its date. Until then, the shell and its
  chambers are just those of the animal without one.
- A tag never changes a ring, or the day that the animal is grown.
- A tag's date is refused unless it's after the hatching day, and no later than the last day.
  Finding those two days, and accepting every date between them, are only tested.
- A tag that's found for a refusal has the same weight and a later date. That it's accepted, and that
  no earlier one was missed, are only tested.

**Films:**

- The usual film's weeks are in order, with none twice, and end on the adult's. There are as many as
  were asked for, up to one for the hatching and each week.
- The load and limit that are kept for the chart are those that decided on each week's wall.
- The chart's top is at or above every load that it's worked out from, and is 13% whenever that
  holds them all. That one scale is used for the whole life is only tested.
- The part of the shell that's given to the body holds just the animal's volume, and lies between
  the last wall and the rim.

**Lessons**, a week at a time. Which weeks a lesson covers, and that each scene becomes one frame
and one line of the script, are only tested.

- A week without a wall has one scene. A week with one has five: too heavy, three moving, and
  sealed. A week's last scene has the shell as that week leaves it.
- The four scenes before a wall is sealed have that week's date, rim, animal and tag, but only the
  old chambers. The animal has gone none, a third, two thirds and all of the way to the new wall.
- A scene's load is its share of the limit, rounded up. It's over 100% just when the animal is too
  heavy or moving, and 0% when it's sealed.
- A tag is blamed for a wall just when it went on that week, and the load without it was within the
  limit. Otherwise a lean season is blamed just when it began that week, and a rich week's limit
  would have allowed the load. That each cause gets the right caption is only tested.

**Files:**

- A run opens just one folder, and reads, saves and removes files only through that.
- A file is only removed after a check has said that it's the tool's. That the check knows the
  tool's files from others is only tested. Checking and removing are two steps, so if another
  program saves over the file in the instant between them, what it saved is lost.
- Saving never replaces a file, and a file is only renamed if this run saved it.
- A run first checks the film's names, then removes the old film, and only then saves. That it finds
  every name that's taken, and every old frame, is only tested. A run that fails after the check
  can leave neither film.

Some of the proofs rely on facts that are checked on every call: each week comes after the last and
begins with the animal against its wall, an adult grows no more, and a tag keeps its weight.

## What's only tested
The pictures are tested on eight shells, which include the corners of the options' ranges and one
with a heavy tag, at six ages each, and partway through some weeks that have a wall. The tests read
each frame's SVG back (src/picture.tests), apply its styles, gradients and transforms, and look at
what's on top at chosen points. They check that:

- Old shell keeps its shape and color from frame to frame.
- Rings, bands, chambers and walls are where the model has them, and can be seen, unless a later
  whorl wraps them. Bands meet at every seam, and no wall covers another chamber.
- The body is drawn inside the living space, with the head on its front. The head and tentacles only
  leave the shell by its opening, which is also tested on coils drawn from the whole range.
- A label fits in its own chamber, and it and the list beside it have the right number and date.
- The newest chamber has its number and date once, inside it or at the end of a line from it, in
  words that are clear of all else. That's also tested on coils, calendars and ages drawn at random.
- The readout and the chart give the model's numbers, and the ruler is to scale. The chart marks a
  wall just where the load crosses the limit, once that wall is built.
- A wall's five frames have one date, ring and camera. The animal and its head move by thirds, with
  living space behind them, and the new chamber isn't drawn, listed or counted until it's sealed.
- A lesson's caption and load are large enough, and clear of all else by an estimate of each
  letter's width. That's tested on four coils.
- So are a tag's words, which are there just while it's on. That's also tested on coils and tags
  drawn at random.

That reader isn't a browser. It stops at any SVG that it doesn't know, so teach it what you add. It
doesn't blend see-through paint or lay out letters.

These are only tested too:

- The printed list, against a plain version of the model above, for several coils and calendars,
  and for tags drawn at random.
- A refused tag's advice, against that plain version, for coils, tags and lessons drawn at random.
- That the saved frames are those of the chosen weeks and options, and agree with the printed list.
- A lesson's script, against a plain version of its rules, for calendars, ranges and tags drawn at
  random.
- That a lesson's saved frames have the date, load and caption of their lines, and that a growing or
  sealed one is the usual film's picture for its date, byte for byte, apart from those words.
- That timelapse.svg shows its frames whole and in order, and then repeats: at a lesson's pace, or
  else all but the last in 16 seconds and the last for 4. A second reader (src/playback.tests) plays
  it, and not a browser.
- That it starts from frame 1 once every frame has loaded, and gives that frame its full time. Its
  first seconds are played in Chromium, with one frame held back (test/opening.py).
- Reading the calendar, and finding each week's season.
- The coil's geometry.
- The options, and saving and removing files.
- That a run finishes in a folder that's moved, and stops if it loses a frame.
- That a kill, a power cut, a failing disk or a second run never leaves two films mixed, or causes
  a refusal.
