// Without a time zone that it knows, the built server stops before it makes any data.
import exec
import io
import settings

fn refuse_to_start(zone_settings: List<exec.EnvVar>) {
  program = settings.program("PROGRAM") else panic("PROGRAM isn't set")
  options = exec.Start {
    inherits: false,
    overrides: exec.any_environment(),
    settings: zone_settings,
  }

  ended = exec.run(program, options, timeout: 30s)
  if ended.status is not :exited(1..=255) { panic("the server didn't exit with a failure") }
  if not ended.error.contains("TIME_ZONE") { panic("the server didn't name TIME_ZONE") }
  if not io.list_names(".").is_empty() { panic("the server made a data folder") }
}

fn main() {
  refuse_to_start([])
  refuse_to_start([exec.EnvVar { name: "TIME_ZONE", value: "Mars/Olympus" }])
}
