// Converts the reservoir's level to its volume, by the table from a survey.
import json { Json }
import sql { Row }
import ./units { Volume }

pub type Meters = Decimal(3)

// Meters above a datum, which may be sea level.
pub type Level = Meters where -10_000 <= it <= 10_000

pub data Point is Json, Row { level: Level, volume: Volume }

pub fn is_rising(points: [Point]) -> Bool {
  claim result == rises(points)

  if points.size < 2 { return false }
  for i in 1..points.size {
    if points[i - 1].level >= points[i].level or points[i - 1].volume >= points[i].volume {
      return false
    }
  }

  true
}

spec fn rises(points: [Point]) -> Bool {
  points.size >= 2 and every i in 0..points.size {
    every j in i + 1..points.size {
      points[i].level < points[j].level and points[i].volume < points[j].volume
    }
  }
}

// `volume` is on the straight line between two points, or less than a cubic meter under it.
spec fn is_on_line(below: Point, above: Point, level: Level, volume: Int) -> Bool {
  span = above.level.units - below.level.units
  exact = below.volume * (above.level.units - level.units)
    + above.volume * (level.units - below.level.units)
  volume * span <= exact < (volume + 1) * span
}

// Draws a straight line between the two nearest points, and rounds down. A level outside the table
// has no volume, since it's more likely a misreading than something to extrapolate from.
pub fn volume_at(points: [Point], level: Level) -> Volume? {
  require is_rising(points)

  claim (result is not none) == (points[0].level <= level <= points[points.size - 1].level)
  claim every point in points {
    if result is some(volume) {
      (if point.level <= level { point.volume <= volume })
        and (if point.level >= level { point.volume >= volume })
    }
  }

  claim every i in 1..points.size {
    if points[i - 1].level <= level <= points[i].level and result is some(volume) {
      is_on_line(points[i - 1], points[i], level, volume)
    }
  }

  at = try points.find_where(point => point.level >= level)
  if points[at].level == level { return points[at].volume }
  if at == 0 { return none }
  between(points[at - 1], points[at], level)
}

fn between(below: Point, above: Point, level: Level) -> Volume {
  require below.level < level < above.level and below.volume < above.volume

  claim below.volume <= result <= above.volume
  claim is_on_line(below, above, level, result)

  (rise, span) = (level.units - below.level.units, above.level.units - below.level.units)
  below.volume + ((above.volume - below.volume).mul_div(rise, span, :floor) else never)
}
