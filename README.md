# A shell adds rooms

Grows a coiled shell from its rim, a ring each week, and saves a time-lapse of it as SVG frames. Each
frame shows the outside, a cutaway with the animal and its dated chambers, and a chart of weight
against buoyancy. The list of chambers is also printed.

Build it with `stet build`, which writes tmp/main. Then:

    tmp/main nautilus
    tmp/main rams-horn --widening 2.2 --tightness 10
    tmp/main famine --calendar rich:60m,lean:24m --hatched 1990-06-01 --frames 30

The first writes nautilus/frame-0001.svg to frame-0120.svg, about 36 MB in all. Open
nautilus/timelapse.svg in a browser to play them. A run replaces the frames that are in its folder,
and removes any that are left over from a longer film.

| Option | Default | Meaning |
|-|-|-|
| `--widening` | 3 | How many times wider the shell gets in each turn, from 1.2 to 10. |
| `--tightness` | 70 | From 0 to 100. Below 50 the whorls stand apart, and above 50 each wraps the last. |
| `--calendar` | rich:8m,lean:4m | Seasons in weeks (`w`) or months (`m`). They start at hatching, and repeat. |
| `--hatched` | 2020-03-01 | The day that the animal hatches. |
| `--frames` | 120 | How many frames, up to one for each week. With 1, it's just the adult. |

It exits with 2 for a wrong option, and with 1 if it can't save the frames.

## The model
The numbers are made up for teaching, to give something like a nautilus.

- The animal grows from 0.014 ml to 700 ml, by 3% in a rich week and 1% in a lean one. Each week's
  ring adds half as much room again as the animal gained. Lean rings are narrow and gray.
- In water, a ring weighs 0.26 g for each ml that it adds, or as little as 0.23 g in a tight coil,
  which borrows the wall of the whorl before. Flesh weighs 0.05 g for each ml. A chamber lifts 1 g
  for each ml, and its wall weighs a ninth of that.
- The *load* is the weight less the lift. Its limit is what the animal can hold up by swimming:
  0.11 g for each ml of its body in a rich season, and 0.07 g in a lean one.
- When the load is over the limit, the animal moves forward and builds a wall, just far enough
  along to make it weightless again.

## What's proved
These hold in the model (src/shell.stet), for every run of seasons and every coil:

- Growing never changes or removes a ring, its pigment or a chamber that's already there.
- A week adds one wall if it takes the load over the limit, and none otherwise.
- No week ends with the load over the limit, or with more lift than weight.
- The living space is never smaller than the animal.
- Chambers are numbered from 1 with no gaps. Each has one closing date, the day of its wall, which
  is later than that of the one before.
- Each pigment band that's still on the shell goes on in the next ring from just where it ended,
  and a new one can only come in over the outer edge.

## What's only tested
- The pictures, including that a ring, chamber or wall is drawn the same way in later frames, and
  that the frames and the printed list agree on the dates.
- Reading the calendar, and finding each week's date and season.
- The rates of growth and the weights of rings and walls, and the coil's geometry.
- The options, and saving and removing files.

That each week comes after the last, and that an adult grows no more, is checked at run time.
