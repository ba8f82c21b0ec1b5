import math { tau }
import ./picture { Curve, Piece, of_kind }
import ./samples { Sample, Side, Stage, Whorl, end_of, place_between, start_of }

fn whorl_of(stage: Stage) -> Whorl { Whorl { coil: stage.coil, inner: stage.coil.inner_edge() } }

// How far across the whorl at a place is sure to be in view, since the next whorl may wrap the
// rest. The rim's bow takes it up to a third of a radian ahead.
fn exposed(stage: Stage, place: F64) -> F64 {
  if stage.coil.turn(place, F64(stage.shell.rim)) < tau - 0.33 { return 1.0 }
  inner = stage.coil.inner_edge()
  min((inner * stage.coil.widening - inner) / (1.0 - inner), 1.0)
}

fn share(across: Int) -> F64 { F64(across.clamp(0, 1000)) / 1000.0 }

fn bands_of(ring: Piece) -> List<List<Curve>> { ring.shapes[1].outlines }

test "each ring and its bands are drawn where the model has them" {
  for stage in each(Sample.all).stages() {
    whorl = whorl_of(stage)
    pieces = of_kind(stage.picture.outside.pieces, "ring")
    expect pieces.size == stage.shell.rings.size
    for at, ring in stage.shell.rings {
      [outline] = pieces[at].shapes[0].outlines else panic("a ring has one outline")
      expect whorl.is_side_at(start_of(outline), ring.start, lip_bow)
      expect whorl.is_side_at(end_of(outline), ring.end, lip_bow)
      seam =
        pieces[at].shapes.first_where(shape => shape.class == "seam") else panic("it has a seam")
      expect seam.outlines == [[outline[0]]]
      drawn = bands_of(pieces[at])
      expect drawn.size == ring.bands.size
      for number, band in ring.bands {
        (start, end) = (start_of(drawn[number]), end_of(drawn[number]))
        expect whorl.is_side_at(
          start,
          ring.start,
          lip_bow,
          share(band.from.low),
          share(band.from.high),
        )
        expect whorl.is_side_at(end, ring.end, lip_bow, share(band.to.low), share(band.to.high))
      }
    }
  }
}

// This looks only at the picture, and not at the model's bands.
test "the bands that reach a seam are just those that leave it" {
  stage = each(Sample.all).stages().last() else panic("there's an adult")
  whorl = whorl_of(stage)
  pieces = of_kind(stage.picture.outside.pieces, "ring")
  var joins = 0
  for at in 1..pieces.size {
    seam = stage.shell.rings[at].start
    reaching = bands_of(pieces[at - 1]).map(band => end_of(band))
    leaving = bands_of(pieces[at]).map(band => start_of(band))
    for (sides, others) in [(reaching, leaving), (leaving, reaching)] {
      for side in sides {
        if whorl.is_same_spot(seam, side.low, side.high) { continue }
        expect others.any(other => {
          whorl.is_same_spot(seam, side.low, other.low)
            and whorl.is_same_spot(seam, side.high, other.high)
        })

        joins += 1
      }
    }
  }

  expect joins > 2 * pieces.size
}

test "every ring can be seen, in its season's colors, unless a later whorl wraps it" {
  for stage in each(Sample.all).stages() {
    panel = stage.picture.outside
    first = panel.pieces.find_where(piece => piece.kind == "ring") else continue
    for at, ring in stage.shell.rings {
      place = place_between(ring.start, ring.end, 0.5)
      (plain, banded) = if ring.season == :rich {
        ("#fbf0dc", "#b4481c")
      } else {
        ("#d9d3c6", "#9c7a68")
      }

      spans = ring.bands.map(band => {
        (
          (share(band.from.low) + share(band.to.low)) / 2.0,
          (share(band.from.high) + share(band.to.high)) / 2.0,
        )
      })

      for part in [0.2, 0.55, 0.9] {
        across = part * exposed(stage, place)
        sight = panel.sight(whorl_of(stage).spot(place, across, lip_bow)) else panic("that's sea")
        expect sight.kind == "ring" and sight.at == first + at

        // On the very edge of a band, either color could be seen.
        if spans.any(((low, high)) => across.is_near(low, 0.01) or across.is_near(high, 0.01)) {
          continue
        }

        is_banded = spans.any(((low, high)) => low < across < high)
        expect sight.shape.fill() == if is_banded { banded } else { plain }
      }
    }
  }
}

test "the hatchling's shell can be seen, from near its tip to the first ring" {
  for stage in each(Sample.all).stages() {
    for place in [50.5, 700.5, 8000.5, 20_900.5] {
      spot = whorl_of(stage).spot(place, 0.6 * exposed(stage, place), lip_bow)
      expect stage.picture.outside.sight(spot)?.shape.fill() == "#f1dcc4"
    }
  }
}

test "no shell is drawn ahead of the rim" {
  for stage in each(Sample.all).stages() {
    ahead = whorl_of(stage).spot(1.005 * F64(stage.shell.rim), 0.9, lip_bow)
    expect (stage.picture.outside.sight(ahead)?.kind else "sea") is "sea" | "tentacle"
  }
}

test "the backing lies just under the shell" {
  for stage in each(Sample.all).stages() {
    outline = of_kind(stage.picture.outside.pieces, "backing")[0].shapes[0].outlines[0]
    expect whorl_of(stage).is_side_at(end_of(outline), stage.shell.rim, lip_bow)
  }
}
