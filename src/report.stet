// Puts the findings into words.
import ./airfield { Airfield, Finding }
import ./measures { plain }

pub fn outcome(field: Airfield, finding: Finding) -> Text {
  match finding.verdict {
    :clear(_) => "clear"
    :too_tall(_, excess) => "too tall by {plain(excess)} {field.unit.symbol}"
    :outside => "outside all the supplied surfaces"
  }
}

pub fn reason(field: Airfield, finding: Finding) -> Text {
  unit = field.unit.symbol
  stands = "It stands {plain(finding.obstacle.height)} {unit}"
  limit = finding.verdict.limit() else return "{stands}."
  allows = "{stands}, and {field.surfaces[limit.surface].name} allows {limit.allowed} {unit}"
  if limit.allowed < 0 { "{allows}: the ground itself is too high." } else { "{allows}." }
}

// The number is the one that marks the obstacle on the map.
fn line(field: Airfield, index: Size, finding: Finding) -> Text {
  "{index + 1}. {finding.obstacle.name}: {outcome(field, finding)}. {reason(field, finding)}"
}

fn lines(field: Airfield, findings: [Finding]) -> List<Text> {
  claim result.size == findings.size
  claim every index, finding in findings { result[index] == line(field, index, finding) }

  List.filled_by(findings.size, index => line(field, index, findings[index]))
}

pub fn summary(findings: [Finding]) -> Text {
  clear = findings.count(finding => finding.verdict is :clear(_))
  too_tall = findings.count(finding => finding.verdict is :too_tall(_, _))
  outside = findings.count(finding => finding.verdict is :outside)
  total = findings.size.with_noun("obstacle", "obstacles")
  "{total}: {clear} clear, {too_tall} too tall, {outside} outside"
}

pub fn report(field: Airfield, findings: [Finding]) -> Text {
  (lines(field, findings) + [summary(findings)]).join("\n") + "\n"
}
