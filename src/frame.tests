import ./picture { Panel, of_kind }
import ./samples { Sample }

// These follow the animal or the camera. Anything else in a panel counts as shell.
const moving = ["tentacle", "body", "label"]

// These run the whole length of the shell, so they grow, but keep their color.
const stretching = ["backing", "lining"]

fn expect_kept(earlier: Panel, later: Panel) {
  for kind in Set.of(earlier.pieces.map(piece => piece.kind)) {
    (before, after) = (of_kind(earlier.pieces, kind), of_kind(later.pieces, kind))
    if stretching.has(kind) {
      expect after.size == 1 and after[0].shapes[0].paint == before[0].shapes[0].paint
    } else if not moving.has(kind) {
      for at, piece in before { expect after[at] == piece }
    }
  }
}

test "old shell keeps its shape and its paint, with every style and gradient applied" {
  stages = each(Sample.all).stages()
  for at in 1..stages.size {
    expect_kept(stages[at - 1].picture.outside, stages[at].picture.outside)
    expect_kept(stages[at - 1].picture.cutaway, stages[at].picture.cutaway)
  }
}

test "the camera never turns, flips or stretches the shell" {
  for stage in each(Sample.all).stages() {
    for camera in [stage.picture.outside.camera, stage.picture.cutaway.camera] {
      expect camera.x_axis.y == 0.0 and camera.y_axis.x == 0.0
      expect camera.x_axis.x == camera.y_axis.y and camera.x_axis.x > 0.0
    }
  }
}
