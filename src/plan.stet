// A plan is the JSON file that holds a board. People write these by hand, so a mistake in one is
// refused with a message that says where it is.
import json { Json }
import scan
import ./board { Line, Meters, Name, Station }

type NonEmptyStations = List<PlanStation> where it.size > 0, "can't be empty"

data Plan { line: Name, stations: NonEmptyStations }

data PlanStation {
  name: Name,
  worker: Name? = none,
  length_m: Meters,
  fixed_tools: List<Name> = [],
}

Plan is Json

pub data InvalidPlan { reason: Text }

pub fn parse(contents: Str) -> Line {
  plan = json.decode_strict<Plan>(contents) catch e {
    fail InvalidPlan { reason: with_line_number(e, contents) }
  }

  require_unique("station", plan.stations.map(station => station.name))
  Line { name: plan.line, stations: plan.stations.map(to_station) }
}

// The library gives a line number in only some of its messages.
fn with_line_number(error: json.Error, contents: Str) -> Text {
  message = "{error}"
  offset = error.offset else return message
  prefix = "line {scan.position(contents, offset).line}: "
  if message.contains(prefix) { message } else { prefix + message }
}

fn require_unique(kind: Str, names: [Name]) {
  var seen = Set<Text>()
  for name in names {
    if not seen.add(name) {
      fail InvalidPlan { reason: "two {kind}s are named \"{name}\"" }
    }
  }
}

fn to_station(station: PlanStation) -> Station {
  Station {
    name: station.name,
    worker: station.worker,
    length: station.length_m,
    fixed_tools: station.fixed_tools,
  }
}
