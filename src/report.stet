// Puts the findings into words.
import ./airfield { Airfield, Finding }
import ./figures { Units }
import ./measures { plain }
import ./swings { Jib }

pub fn outcome(field: Airfield, finding: Finding, units: Units) -> Text {
  // Only what's clear is called clear.
  claim result.starts_with("clear") == (finding.verdict is :clear(_))
  claim result.starts_with("outside") == (finding.verdict is :outside)
  claim if finding.verdict is :too_tall(_, excess) {
    result == "too tall by {figures.excess(excess, field.unit, units)}"
  }

  match finding.verdict {
    :clear(_) => "clear"
    :too_tall(_, excess) => "too tall by {figures.excess(excess, field.unit, units)}"
    :outside => "outside all the supplied surfaces"
  }
}

pub fn reason(field: Airfield, finding: Finding, units: Units) -> Text {
  // It names the surface that governs, with the height that it allows.
  claim if finding.verdict.limit() is some(limit) {
    result.contains(
      ", and {field.surfaces[limit.surface].name} allows {figures.limit(limit.allowed, field.unit, units)}"
    )
  }

  unit = field.unit.symbol
  with_jib = finding.obstacle.jib.map(jib => " with {describe(jib, unit)}") else ""
  stands = "It stands {plain(finding.obstacle.height)} {unit}{with_jib}"
  limit = finding.verdict.limit() else return "{stands}."
  allowed = figures.limit(limit.allowed, field.unit, units)
  allows = "{stands}, and {field.surfaces[limit.surface].name} allows {allowed}"
  if limit.allowed < 0 { "{allows}: the ground itself is too high." } else { "{allows}." }
}

fn describe(jib: Jib, unit: Str) -> Text {
  length = "a jib of {plain(jib.reach)} {unit}"
  (some(from), some(to)) = (jib.from, jib.to) else return length
  "{length} from {plain(from)} to {plain(to)} degrees"
}

// What would let a crane keep its height, if only its jib makes it too tall.
pub fn remedy(field: Airfield, finding: Finding, units: Units) -> Text? {
  claim (result is none) == (finding.fitting_reach is none)
  claim if finding.fitting_reach is some(reach) and result is some(words) {
    if reach == 0 {
      words == "Only the mast would fit."
    } else {
      words == "A jib of up to {figures.limit(reach, field.unit, units)} would fit."
    }
  }

  reach = try finding.fitting_reach
  if reach == 0 { return "Only the mast would fit." }
  "A jib of up to {figures.limit(reach, field.unit, units)} would fit."
}

// The number is the one that marks the obstacle on the map.
fn line(field: Airfield, index: Size, finding: Finding, units: Units) -> Text {
  claim result.starts_with(
    "{index + 1}. {finding.obstacle.name}: {outcome(field, finding, units)}."
  )

  claim if remedy(field, finding, units) is some(words) {
    result.ends_with("{reason(field, finding, units)} {words}")
  } else {
    result.ends_with(reason(field, finding, units))
  }

  verdict = "{index + 1}. {finding.obstacle.name}: {outcome(field, finding, units)}."
  start = "{verdict} {reason(field, finding, units)}"
  if remedy(field, finding, units) is some(words) { "{start} {words}" } else { start }
}

fn lines(field: Airfield, findings: [Finding], units: Units) -> List<Text> {
  claim result.size == findings.size
  claim every index, finding in findings { result[index] == line(field, index, finding, units) }

  List.filled_by(findings.size, index => line(field, index, findings[index], units))
}

pub fn summary(findings: [Finding]) -> Text {
  clear = findings.count(finding => finding.verdict is :clear(_))
  too_tall = findings.count(finding => finding.verdict is :too_tall(_, _))
  outside = findings.count(finding => finding.verdict is :outside)
  total = findings.size.with_noun("obstacle", "obstacles")
  "{total}: {clear} clear, {too_tall} too tall, {outside} outside"
}

pub fn report(field: Airfield, findings: [Finding], units: Units) -> Text {
  // It has those lines and the summary, and nothing else.
  claim if findings.is_empty() {
    result == "{summary(findings)}\n"
  } else {
    result == lines(field, findings, units).join("\n") + "\n{summary(findings)}\n"
  }

  (lines(field, findings, units) + [summary(findings)]).join("\n") + "\n"
}
