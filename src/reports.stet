// What's reported about a glider. The free analysis has all of this for the handbook's materials,
// and a tunnel test has one report for the week's real ones.
import json { Json }
import math { pi }
import ./figures { Hundredths, Tenths, Thousandths, rounded }
import ./glider { Glider }
import ./materials { handbook }
import ./pilot { circling_lift, lift_per_gust }
import ./wing { Meters, Part, Wing }

const speeds: [Int; 8] = [22, 26, 30, 34, 38, 42, 46, 50]

pub data DragReport is Json { speeds: List<DragAtSpeed> }

pub data DragAtSpeed is Json {
  speed_m_s: Int,
  induced_n: Tenths,
  profile_n: Tenths,
  fuselage_n: Tenths,
  sink_m_s: Hundredths,
  glide_ratio: Tenths,
}

// It leaves in speeds that are too slow to fly, or a drag test would tell where the wing stalls.
pub fn drag_report(glider: Glider) -> DragReport {
  DragReport {
    speeds: speeds.map(speed_m_s => {
      drag = glider.drag(F64(speed_m_s))
      DragAtSpeed {
        speed_m_s,
        induced_n: rounded(drag.induced),
        profile_n: rounded(drag.profile),
        fuselage_n: rounded(drag.fuselage),
        sink_m_s: rounded(glider.sink(F64(speed_m_s))),
        glide_ratio: rounded(glider.weight() / drag.total()),
      }
    }),
  }
}

// A leg's gust is in tenths too, so it's over this figure just when it's over the exact limit.
fn strongest_gust(limit: F64) -> Tenths { rounded(limit, :floor) }

pub data StallReport is Json {
  max_lift: Thousandths,
  stalling_gust_m_s: Tenths,  // It stalls in a thermal if the leg's gust is stronger than this.
  part: Part,
}

pub fn stall_report(glider: Glider) -> StallReport {
  limit = glider.stall()
  StallReport {
    max_lift: rounded(limit.most),
    stalling_gust_m_s: strongest_gust((limit.most - circling_lift) / lift_per_gust),
    part: limit.part,
  }
}

pub data LoadReport is Json { speeds: List<LoadAtSpeed> }

pub data LoadAtSpeed is Json {
  speed_m_s: Int,
  breaking_load_g: Hundredths,
  breaking_gust_m_s: Tenths,
  part: Part,
}

pub fn load_report(glider: Glider) -> LoadReport {
  LoadReport {
    speeds: speeds.map(speed_m_s => {
      limit = glider.strength(F64(speed_m_s))
      LoadAtSpeed {
        speed_m_s,
        breaking_load_g: rounded(limit.most),
        breaking_gust_m_s: strongest_gust(
          (limit.most - 1.0) / glider.load_per_gust(F64(speed_m_s))
        ),
        part: limit.part,
      }
    }),
  }
}

pub data Analysis is Json {
  span_m: Meters,
  area_m2: Hundredths,
  aspect_ratio: Tenths,
  wing_mass_kg: Tenths,
  total_mass_kg: Tenths,
  span_efficiency: Thousandths,
  stall: StallReport,
  drag: DragReport,
  load: LoadReport,
  lift_spread: List<LiftAt>,
}

// One strip, while the glider circles. Its share is its lift for each meter of span, over the
// wing's average. An ellipse has the least induced drag.
pub data LiftAt is Json {
  at_m: Thousandths,
  lift: Thousandths,
  max_lift: Thousandths,
  share: Thousandths,
  elliptical_share: Thousandths,
}

pub fn analyze(shape: Wing) -> Analysis uses nothing {
  glider = Glider(shape, handbook)
  line = glider.line
  lift_spread = line.strips.map(strip => {
    lift = strip.lift(circling_lift)
    LiftAt {
      at_m: rounded(strip.at),
      lift: rounded(lift),
      max_lift: rounded(handbook.max_lift(strip.width)),
      share: rounded(lift * strip.width * line.span / (circling_lift * line.area)),
      elliptical_share: rounded(4.0 / pi * (1.0 - (2.0 * strip.at / line.span).powi(2)).sqrt()),
    }
  })

  Analysis {
    span_m: rounded(line.span),
    area_m2: rounded(line.area),
    aspect_ratio: rounded(line.aspect_ratio()),
    wing_mass_kg: rounded(glider.wing_mass),
    total_mass_kg: rounded(glider.mass()),
    span_efficiency: rounded(line.span_efficiency(circling_lift)),
    stall: stall_report(glider),
    drag: drag_report(glider),
    load: load_report(glider),
    lift_spread,
  }
}
