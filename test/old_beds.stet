// Starts the built server on files that it saved before beds had a `plantable_cm`. They hold two
// beds of 1,200 cm, where Ann wants 0 to 40 and Bo 0 to 200, and Ann has closed the older one. This
// can't be a scene, since a scene's password hashes aren't real.
import exec
import io
import json { Json }
import settings
import web

const old_files = embed "before-plantable/"

data Joined is Json { token: Text }
data Summary is Json { id: Text }
data Beds is Json { beds: List<Summary> }
data Stretch is Json { household: Text, from_cm: Int, to_cm: Int, usable_cm: Int, narrow: Bool }
data Bed is Json { plantable_cm: Int, stretches: List<Stretch>? }

const expected: List<Stretch> = [
  Stretch { household: "ann", from_cm: 0, to_cm: 60, usable_cm: 60, narrow: false },
  Stretch { household: "bo", from_cm: 60, to_cm: 1200, usable_cm: 1140, narrow: false },
]

fn main() {
  io.make_folders("data")
  for (name, contents) in old_files { io.save("data/{name}", contents) }
  program = settings.program("PROGRAM") else panic("PROGRAM isn't set")
  options = exec.Start { output: :pipe, error: :inherit, overrides: exec.any_environment() }
  :started(server) = exec.start(program, options) else panic("the server didn't start")
  if Exec.stream(server, :output)?.next() is none { panic("the server didn't start") }

  url = settings.url("URL") else panic("URL isn't set")
  var ann = web.Client { site: web.site(url) }
  token = ann.post_json<Joined>("/login", `{"name":"ann","password":"ann password"}`).token
  ann.auth = web.bearer_from_secret(token, url)

  [open, closed] = ann.get_json<Beds>("/beds").beds else panic("a bed was lost")
  if ann.get_json<Bed>("/beds/{closed.id}") != Bed { plantable_cm: 1, stretches: expected } {
    panic("the closed bed has changed")
  }

  if ann.get_json<Bed>("/beds/{open.id}") != Bed { plantable_cm: 1, stretches: none } {
    panic("the open bed has changed")
  }

  if ann.post_json<Bed>("/beds/{open.id}/close", `{}`).stretches != expected {
    panic("the open bed didn't close as it would have")
  }

  if exec.stop(server, :term, 10s) is not :exited(0) { panic("the server didn't stop cleanly") }
}
