// Starts the built server on files that earlier builds saved. Each set holds two beds of 1,200 cm
// that are alike, and Ann has closed the older one. This can't be a scene, since a scene's password
// hashes aren't real.
import io
import json { Json }
import ./built_server

// Ann wants 0 to 40, and Bo 0 to 200.
const before_plantable = embed "before-plantable/"

// Ann wants 0 to 40, and Bo 0 to 400. The cut is widened to 120, and 121 to 141 is unusable, so any
// `snap_cm` but 0 would move it.
const before_snap = embed "before-snap/"

data Summary is Json { id: Text }
data Beds is Json { beds: List<Summary> }
data Stretch is Json { household: Text, from_cm: Int, to_cm: Int, usable_cm: Int, narrow: Bool }
data Bed is Json { plantable_cm: Int, snap_cm: Int, stretches: List<Stretch>? }

// `expected` is how both beds should look once they're closed.
fn check_beds(folder: Setting, expected: Bed) {
  server = built_server.start(folder)
  ann = built_server.log_in("ann", "ann password")
  [open, closed] = ann.get_json<Beds>("/beds").beds else panic("a bed was lost")
  if ann.get_json<Bed>("/beds/{closed.id}") != expected { panic("the closed bed has changed") }
  if ann.get_json<Bed>("/beds/{open.id}") != Bed { ..expected, stretches: none } {
    panic("the open bed has changed")
  }

  if ann.post_json<Bed>("/beds/{open.id}/close", `{}`) != expected {
    panic("the open bed didn't close as it would have")
  }

  built_server.stop(server)
}

fn main() {
  io.make_folders("before-plantable")
  for (name, contents) in before_plantable { io.save("before-plantable/{name}", contents) }
  check_beds("before-plantable", Bed {
    plantable_cm: 1,
    snap_cm: 0,
    stretches: [
      Stretch { household: "ann", from_cm: 0, to_cm: 60, usable_cm: 60, narrow: false },
      Stretch { household: "bo", from_cm: 60, to_cm: 1200, usable_cm: 1140, narrow: false },
    ],
  })

  io.make_folders("before-snap")
  for (name, contents) in before_snap { io.save("before-snap/{name}", contents) }
  check_beds("before-snap", Bed {
    plantable_cm: 120,
    snap_cm: 0,
    stretches: [
      Stretch { household: "ann", from_cm: 0, to_cm: 120, usable_cm: 120, narrow: false },
      Stretch { household: "bo", from_cm: 120, to_cm: 1200, usable_cm: 1060, narrow: false },
    ],
  })
}
