// What the scripts share. Each starts in an empty folder, with the built server's path in PROGRAM
// and its address in URL.
import exec
import json { Json }
import settings
import web { Client }

pub data Joined is Json { id: Text, token: Text }
pub data Row is Json { id: Text }

pub const password: Str = "a long password"

// Starts the server on the data in that folder, and waits until it says that it's ready.
pub fn start(zone_name: Setting, folder: Setting = "data", memory: Setting = "2G") -> exec.Child {
  program = settings.program("PROGRAM") else panic("PROGRAM isn't set")
  options = exec.Start {
    output: :pipe,
    error: :inherit,
    overrides: exec.any_environment(),
    settings: [
      exec.EnvVar { name: "DATA", value: folder },
      exec.EnvVar { name: "STET_MEMORY", value: memory },
      exec.EnvVar { name: "TIME_ZONE", value: zone_name },
      exec.EnvVar { name: "MANAGER_NAME", value: "manager" },
      exec.EnvVar { name: "MANAGER_PASSWORD", value: "a long password" },
    ],
  }

  :started(server) = exec.start(program, options) else panic("the server didn't start")
  if Exec.stream(server, :output)?.next() is none { panic("the server didn't start") }
  server
}

// Signs up or logs in, and returns the member's id and a client that has their token.
pub fn enter(path: Url, name: Str) -> (Text, Client) {
  url = settings.url("URL") else panic("URL isn't set")
  var client = Client { site: web.site(url) }
  joined = client.post_json<Joined>(
    path,
    json.object().put("name", name).put("password", password).finish(),
  )
  client.auth = web.bearer_from_secret(copy joined.token, url)
  (joined.id, client)
}

pub fn put(client: Client, path: Url, body: json.Whole) {
  _ = client.request(path, web.Request { method: "PUT", body: :json(body) })
}

pub fn is_signed_in(client: Client) -> Bool {
  match client.send("/groomers", web.Request {}) {
    :response(reply) if reply.status is 200 | 401 => reply.status == 200
    else => panic("a list got some other answer")
  }
}

pub type Shifts = List<(Text, Text)>
pub data Hours is Json { week: Map<Text, Shifts>, dates: Map<Text, Shifts> = Map() }

pub fn every_day(shifts: Shifts) -> Hours {
  weekdays: List<Text> = ["mon", "tue", "wed", "thu", "fri", "sat", "sun"]
  Hours { week: Map.of(weekdays, weekday => (copy weekday, copy shifts)) }
}
