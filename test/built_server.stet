// What the scripts here share. Each runs in an empty folder, with the built program's path in
// PROGRAM and its address in URL.
import exec
import json { Json }
import settings
import web

data Login is Json { name: Text, password: Text }
data Session is Json { token: Text }

// Starts the server on the data in `folder`, and waits until it says that it's ready.
pub fn start(folder: Setting) -> exec.Child {
  program = settings.program("PROGRAM") else panic("PROGRAM isn't set")
  options = exec.Start {
    output: :pipe,
    error: :inherit,
    settings: [exec.EnvVar { name: "DATA", value: folder }],
    overrides: exec.any_environment(),
  }

  :started(server) = exec.start(program, options) else panic("the server didn't start")
  if Exec.stream(server, :output)?.next() is none { panic("the server didn't start") }
  server
}

pub fn stop(take server: exec.Child) {
  if exec.stop(server, :term, 10s) is not :exited(0) { panic("the server didn't stop cleanly") }
}

pub fn sign_up(name: Str, password: Str) -> web.Client {
  signed_in(anonymous().post_json<Session>("/join", json.encode(Login { name, password })))
}

pub fn log_in(name: Str, password: Str) -> web.Client {
  signed_in(anonymous().post_json<Session>("/login", json.encode(Login { name, password })))
}

fn url() -> Url { settings.url("URL") else panic("URL isn't set") }

fn anonymous() -> web.Client { web.Client { site: web.site(url()) } }

fn signed_in(session: Session) -> web.Client {
  web.Client { site: web.site(url()), auth: web.bearer_from_secret(session.token, url()) }
}
