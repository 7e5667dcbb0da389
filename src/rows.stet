// The envelopes along one span, at its usual points and at its peaks.
import ./beam { Beam, CombinationSet }
import ./envelope { Envelope }
import ./peaks { Peaks, gaps_of }
import ./points { Divisions, Point, points_of }
import ./ratio { Ratio }
import ./solved_span { SolvedSpan }
import ./theory { position_of }
import ./truth { is_true_envelope }

// `position` is from the left end of the beam. Deflection is in m. Each envelope's combinations are
// numbered among those that count for its quantity.
pub data PointResult {
  point: Point,
  position: Ratio,
  shear: Envelope,
  moment: Envelope,
  deflection: Envelope,
}

pub spec fn PointResult.is_true_of(
  self,
  beam: Beam,
  combinations: CombinationSet,
  span: Int,
) -> Bool {
  opaque
  cut = theory.Cut { span, x: @point.offset.value(), side: @point.side }
  @position.value() == position_of(beam, span).plus(cut.x)
    and is_true_envelope(@shear, beam, combinations.for_forces, :inside(cut, :shear))
    and is_true_envelope(@moment, beam, combinations.for_forces, :inside(cut, :moment))
    and is_true_envelope(@deflection, beam, combinations.for_deflection, :inside(cut, :deflection))
}

pub spec fn are_true_of_span(
  results: [PointResult],
  beam: Beam,
  combinations: CombinationSet,
  span: Int,
) -> Bool {
  opaque
  every result in results { result.is_true_of(beam, combinations, span) }
}

// The results at a span's usual points and at its peaks, from left to right.
pub fn span_rows(
  beam: Beam,
  combinations: CombinationSet,
  span: SolvedSpan,
  divisions: Divisions,
) -> List<PointResult> {
  proved require span.is_of(beam)
  claim are_true_of_span(result, beam, combinations, span.index)

  usual = points_of(beam.spans[span.index], divisions)
  var rows = span_results(beam, combinations, span, usual)
  peaks = missing_peaks(beam, combinations, span, rows)
  rows.append(span_results(beam, combinations, span, peaks))
  rows.sort_with((a, b) => a.point.offset.is_below(b.point.offset))
  rows
}

fn span_results(
  beam: Beam,
  combinations: CombinationSet,
  span: SolvedSpan,
  points: [Point],
) -> List<PointResult> {
  proved require span.is_of(beam)
  claim result.map(each => each.point) == points
  claim are_true_of_span(result, beam, combinations, span.index)

  points.map(point => PointResult {
    point,
    position: span.origin.plus(point.offset),
    shear: span.envelope_at(beam, combinations.for_forces, point, :shear),
    moment: span.envelope_at(beam, combinations.for_forces, point, :moment),
    deflection: span.envelope_at(beam, combinations.for_deflection, point, :deflection),
  })
}

// Returns the places of the four peaks, less those that `rows` already has. Shear needs no search,
// as it's straight from each point to the next.
fn missing_peaks(
  beam: Beam,
  combinations: CombinationSet,
  span: SolvedSpan,
  rows: [PointResult],
) -> List<Point> {
  var moment = peaks_among(rows, row => row.moment)
  var deflection = peaks_among(rows, row => row.deflection)
  for gap in gaps_of(beam, span) {
    series = gap.series(beam, span)
    moment.search(gap.curve(series.moment), combinations.for_forces)
    deflection.search(gap.curve(series.deflection), combinations.for_deflection)
  }

  var missing = List<Point>()
  for peak in [moment.highest, moment.lowest, deflection.highest, deflection.lowest] {
    is_known = rows.any(row => row.point.offset.equals(peak.offset))
      or missing.any(point => point.offset.equals(peak.offset))
    if not is_known { missing.push(Point { offset: peak.offset, side: :left }) }
  }

  missing
}

fn peaks_among(rows: [PointResult], envelope_of: fn(PointResult) -> read Envelope) -> Peaks {
  var peaks = Peaks.at(rows[0].point.offset, envelope_of(rows[0]))
  for row in rows[1..] {
    here = Peaks.at(row.point.offset, envelope_of(row))
    peaks.highest.consider(here.highest)
    peaks.lowest.consider(here.lowest)
  }

  peaks
}
