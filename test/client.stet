// What the scripts share. Each starts in an empty folder, with the program's path in PROGRAM and
// its address in URL.
import exec
import json { Json }
import settings
import web

data Session is Json { token: Text }

pub data Rule is Json {
  matching: List<Text>,
  count: Int,
  from_minutes: Int,
  until_minutes: Int,
  exposure_seconds: Int = 0,
  setup_seconds: Int = 0,
  seconds_from: Text? = none,
}

pub data Change is Json { at: Moment, description: Text }
pub data Frame is Json { name: Text, kind: Text? = none, at: Moment, settings: Map<Text, Text> }

// As many settings as a frame may have, with each name and value at its longest.
pub fn largest_settings() -> Map<Text, Text> {
  Map.of(List.filled_by(32, i => i.zero_pad(100)), name => (name, name))
}

pub fn server_url() -> Url { settings.url("URL") else panic("URL isn't set") }

// Starts the server, and waits until it says that it's ready.
pub fn start(variables: [exec.Variable] = [], admin_name: Str = "admin") -> exec.Child {
  program = settings.program("PROGRAM") else panic("PROGRAM isn't set")
  admin: List<exec.Variable> = [
    exec.Variable { name: "ADMIN_NAME", value: admin_name },
    exec.Variable { name: "ADMIN_PASSWORD", value: "a long password" },
  ]
  options = exec.Start { output: :pipe, env: admin + variables, overrides: exec.any_environment() }
  :started(server) = exec.start(program, options) else panic("the server didn't start")
  if Exec.stream(server, :output)?.next() is none { panic("the server didn't start") }
  server
}

pub fn kill(server: exec.Child) { _ = exec.stop(server, :kill, 0s) }

pub fn log_in(url: Url, name: Str) -> web.Client {
  var api = web.Client { site: web.site(url) }
  login = json.object().put("name", name).put("password", "a long password").finish()
  api.auth = web.bearer_from_secret(copy api.post_json<Session>("/login", login).token, url)
  api
}

pub fn call(
  api: web.Client,
  method: Str,
  path: Url,
  body: Str = "",
  timeout: Duration = 10s,
) -> json.Doc {
  request = web.Request {
    method,
    body: :bytes("application/json", copy body.bytes),
    max_body: 200_000_000,
    timeout,
  }

  json.parse(api.request(path, request).body)
}

pub fn remove(api: web.Client, path: Url) {
  _ = api.request(path, web.Request { method: "DELETE" })
}

// In these steps, `base` is an instrument's path.
pub fn put_rule(api: web.Client, base: Url, kind: Str, rule: Rule) {
  _ = call(api, "PUT", "{base}/rules/{kind}", json.encode(rule))
}

// A frame that has a kind is an exposure.
pub fn log_frame(api: web.Client, base: Url, frame: Frame) {
  path: Url = if frame.kind is none { "{base}/observations" } else { "{base}/exposures" }
  _ = call(api, "POST", path, json.encode(frame))
}

pub fn reject(api: web.Client, base: Url, name: Str) -> json.Doc {
  call(api, "POST", "{base}/exposures/{name}/rejection", `{"reason":"noisy"}`)
}

pub fn expect_size(what: Str, list: json.Node, size: Int) {
  found = list.items().count()
  if found != size { panic("there are {found} {what}, and not {size}") }
}
