// A flight log as its team reads it.
import json { Json }
import ./figures { Hundredths }
import ./flight_log { Causes, Climb, Fault, Flight, Glide, Phase, Seconds, exact_total }
import ./wing { Part }

pub data Page is Json {
  summary: Text,
  is_finished: Bool,
  time_s: Seconds,
  time_by_cause_s: Causes,
  faults: List<FaultLine>,
  legs: List<LegLine>,
}

pub data LegLine is Json {
  leg: Int,
  time_s: Seconds,
  time_by_cause_s: Causes,
  glide: Glide,
  climb: Climb,
}

pub type FaultKind = stall | overload

pub data FaultLine is Json {
  leg: Int,
  kind: FaultKind,
  phase: Phase,
  asked: Hundredths,
  limit: Hundredths,
  part: Part,
  note: Text,
}

pub fn write_up(flight: Flight) -> Page {
  // The causes add up to the time, for the flight and for each leg, and so do the legs.
  claim exact_total(result.time_by_cause_s) == result.time_s.units
  claim every line in result.legs { exact_total(line.time_by_cause_s) == line.time_s.units }
  claim result.legs.sum(line => line.time_s.units) == result.time_s.units
  claim result.faults == list_faults(flight)

  var legs = List<LegLine>()
  for i, flown in flight.legs {
    legs.push(LegLine {
      leg: i + 1,
      time_s: flown.causes.total(),
      time_by_cause_s: flown.causes,
      glide: flown.glide,
      climb: flown.climb,
    })
  }

  Page {
    summary: summarize(flight),
    is_finished: flight.ending is :finished,
    time_s: flight.time(),
    time_by_cause_s: flight.causes(),
    faults: list_faults(flight),
    legs,
  }
}

pub fn list_faults(flight: Flight) -> List<FaultLine> {
  // Each stall and overload is listed, with its leg and its part of the span.
  claim every i, flown in flight.legs {
    if flown.stall is some(stall) { names(result, i + 1, :stall, stall.fault.part) }
  }

  claim if flight.ending.stalled_part() is some(part) {
    names(result, flight.legs.size + 1, :stall, part)
  }

  claim if flight.ending.overloaded_part() is some(part) {
    names(result, flight.legs.size + 1, :overload, part)
  }

  var lines = List<FaultLine>()
  for i, flown in flight.legs {
    if flown.stall is some(stall) {
      cost = "That cost {stall.height_lost_m} m of height, and {flown.causes.stalls} s in all."
      lines.push(fault_line(i + 1, :stall, stall.fault, cost))
    }
  }

  last = flight.legs.size + 1
  match flight.ending {
    :stalled(fault) => lines.push(fault_line(last, :stall, fault, "It couldn't stay up."))
    :stalled_and_no_climb(fault) => {
      excuse = "It couldn't have climbed here even without the stall."
      lines.push(fault_line(last, :stall, fault, excuse))
    }
    :overloaded(fault) => lines.push(fault_line(last, :overload, fault, "The pilot had to land."))
    :stalled_and_overloaded(stall, overload) => {
      lines.push(fault_line(last, :stall, stall, "It was overloaded too."))
      lines.push(fault_line(last, :overload, overload, "The pilot had to land."))
    }
    :finished | :out_of_height | :no_climb => {}
  }

  lines
}

spec fn names(lines: [FaultLine], leg: Int, kind: FaultKind, part: Part) -> Bool {
  any line in lines { line.leg == leg and line.kind == kind and line.part == part }
}

fn fault_line(leg: Int, kind: FaultKind, fault: Fault, outcome: Str) -> FaultLine {
  Fault { phase, asked, limit, part } = fault
  place =
    "{part.worst_at_m} m from the root, between stations {part.from_station} and {part.to_station}"
  what = match kind {
    :stall => "stalled {place}. It needed a lift of {asked}, and had {limit}."
    :overload => "was overloaded {place}. It met {asked} g, and could take {limit}."
  }

  FaultLine {
    leg,
    kind,
    phase,
    asked,
    limit,
    part,
    note: "While {phase.name}, the wing {what} {outcome}",
  }
}

fn summarize(flight: Flight) -> Text {
  last = flight.legs.size + 1
  match flight.ending {
    :finished => "Finished in {flight.time()} s. {biggest_loss(flight.causes())}"
    :out_of_height => "Ran out of height before the thermal of leg {last}."
    :no_climb => "Couldn't climb in the thermal of leg {last}."
    :stalled(fault) =>
      "Stalled {fault.part.worst_at_m} m from the root, and came down on leg {last}."
    :stalled_and_no_climb(fault) =>
      "Stalled {fault.part.worst_at_m} m from the root on leg {last}, "
        + "but couldn't have climbed in its thermal anyway."
    :overloaded(fault) =>
      "Overloaded {fault.part.worst_at_m} m from the root, and landed on leg {last}."
    :stalled_and_overloaded(stall, overload) => "Stalled {stall.part.worst_at_m} m and overloaded {overload.part.worst_at_m} m from the root, "
      + "and landed on leg {last}."
  }
}

// It looks only at the causes that a designer can do something about.
fn biggest_loss(causes: Causes) -> Text {
  losses: [(Str, Seconds); 4] = [
    ("induced drag", causes.induced_drag),
    ("profile drag", causes.profile_drag),
    ("circling", causes.circling),
    ("stalls", causes.stalls),
  ]
  (name, lost) = losses.max_by(((_, time)) => time.units) else panic("there are four")
  "The wing lost most to {name}: {lost} s."
}
