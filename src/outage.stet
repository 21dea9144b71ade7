// A time when a registry is down.
import time
import ./animals { standard_spelling }

// Times count from the start of the inquiry. With no `length`, the registry never comes back.
pub data Outage { registry: Text, start: Duration = 0s, length: Duration? = none }

pub fn Outage.covers(self, now: Duration) -> Bool {
  if @length is some(length) { @start <= now < @start + length } else { @start <= now }
}

pub Outage is Shown {
  fn text(self) -> Text {
    if @length is some(length) { "{@registry}@{@start}+{length}" } else { "{@registry}@{@start}" }
  }
}

pub Outage is FromText {
  misfit = "must be REGISTRY@TIME or REGISTRY@TIME+LENGTH, as in US@150ms+2s"

  fn read(text: Str) -> Outage? {
    (code, some(times)) = text.cut_last('@') else return none
    (start, length) = times.cut('+')
    var outage = Outage { registry: standard_spelling(code), start: try parse_time(start) }
    if length is some(given) { outage.length = try parse_time(given) }
    outage
  }
}

fn parse_time(text: Str) -> Duration? {
  duration = try time.parse_duration(text)
  if duration < 0s { none } else { duration }
}

test "an outage has a start, and may have a length" {
  expect Outage.read("US@150ms") == Outage { registry: "US", start: 150ms }
  expect Outage.read("US@0s+2s") == Outage { registry: "US", length: 2s }
  expect Outage.read(each("US", "US@", "US@soon", "US@-1s", "US@1s+", "US@1s+-1s")) is none
}

test "an outage prints as it's read" {
  text = each("US@150ms", "US@1s+2s")
  expect Outage.read(text) is some(outage) and "{outage}" == text
}

test "a registry is down from the start, and back at the end" {
  outage = Outage { registry: "US", start: 1s, length: 2s }
  expect [999ms, 1s, 2999ms, 3s].map(now => outage.covers(now)) == [false, true, true, false]
}
