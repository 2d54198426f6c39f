// Reads WAITS for tests. It's written from README.md, and uses none of the server's code.
import json { Json }
import ./clients { send }

pub data ReportLine {
  scene: Text,
  from: Text?,
  choice: Int?,
  updated: Bool?,
  arrivals: Int,
  waits: Int,
  abandoned: Int,
  stalls: Int,
  total_ms: Int,
  longest_ms: Int,
}

ReportLine is Json

// Fails unless the reply is a listing whose lines have just those fields, in that order.
pub fn parse_report(reply: Str) -> List<ReportLine> {
  lines = reply.lines()[1..].map(line => json.decode_strict<ReportLine>(line))
  expect reply == "OK {lines.size}\n" + lines.map(line => "{json.encode(line)}\n").join("")
  lines
}

// Ann asks for it. `story` may end with an edition's number, as in "manor 2".
pub fn report_on(story: Str) -> List<ReportLine> { parse_report(send("ann", "WAITS {story}\n")) }

// How the readers came to the scene, as in "hall, choice 1 > cellar".
pub fn ReportLine.way(self) -> Text {
  match (@from, @choice, @updated) {
    (none, none, none) => "opening > {@scene}"
    (some(from), some(choice), none) => "{from}, choice {choice} > {@scene}"
    (none, none, some(true)) => "update > {@scene}"
    else => panic("that's no way into a scene: {json.encode(self)}")
  }
}

// Returns the report in words. Any times are rounded down to whole seconds.
pub fn waits_in(story: Str, with_times: Bool = false) -> List<Text> {
  report_on(story).map(line => {
    ReportLine { arrivals, waits, abandoned, stalls, total_ms, longest_ms, .. } = line
    counts = "{arrivals} arrivals, {waits} waits, {abandoned} abandoned, {stalls} stalls"
    times = ", {total_ms / 1_000}s total, {longest_ms / 1_000}s longest"
    "{line.way()}: {counts}{if with_times { times } else { "" }}"
  })
}
