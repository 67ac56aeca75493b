// The forecast as a chart: a row for each wheel, and a column for each turn that could come next.
import ./forecast { Outlook }
import ./train { Train }

const widest_span = 30

pub data Row { key index: Size, outlook: Outlook, is_aligned: Bool, landings: List<Int> }

// The columns run from `-span` to `span` clicks.
pub data Chart { span: Size, rows: List<Row> }

pub fn Chart.new(train: Train) -> Chart {
  // Each wheel has one row, and that row has its own forecast.
  claim result.rows.size == train.wheels.size
  claim every index in 0..train.wheels.size { result.rows.any(row => row.index == index) }
  claim every row in result.rows { tells_of_its_wheel(row, train, result.span) }
  claim every at in 1..result.rows.size {
    band_width(result.rows[at - 1]) >= band_width(result.rows[at])
  }

  span = span_for(train)
  var rows = List<Row>()
  for index, outlook in forecast.outlooks(train) {
    wheel = train.wheels[index]
    landings = forecast.landings(wheel, outlook, span)
    rows.push(Row { index, outlook, is_aligned: wheel.is_aligned(), landings })
  }

  // The wheel that's hardest to reach is the one to set first, so it goes at the top.
  rows.sort_by(row => -row.outlook.total_slack())
  Chart { span, rows }
}

spec fn band_width(row: Row) -> Int { row.outlook.rest_to - row.outlook.rest_from }

spec fn tells_of_its_wheel(row: Row, train: Train, span: Size) -> Bool {
  row.index < train.wheels.size
    and row.outlook == forecast.outlooks(train)[row.index]
    and row.is_aligned == (train.wheels[row.index].position % train.wheels[row.index].size == 0)
    and row.landings == forecast.landings(train.wheels[row.index], row.outlook, span)
}

// Wheels of different sizes take longer to repeat, so there's more worth seeing.
fn span_for(train: Train) -> Size {
  size = train.wheels[0].size
  lap = if train.wheels.all(wheel => wheel.size == size) { size } else { 24 }
  min(forecast.longest_slack(train) + lap, widest_span)
}

// How far across the chart a turn's column is, from 0 to 100.
pub fn Chart.percent(self, clicks: Int) -> F64 { 50.0 + 50.0 * F64(clicks) / F64(@span + 1) }

// The edges of a band. It stops short of the next column, since one click more moves the wheel.
pub fn Chart.band(self, from: Int, to: Int) -> (F64, F64) {
  margin = 0.4 * (@percent(1) - @percent(0))
  (@percent(from) - margin, @percent(to) + margin)
}

// The turn that a pointer means. `across` and `down` are shares of the chart's size, and a landing
// in the pointer's row wins if it's within `snap` of the chart's width.
pub fn Chart.turn_at(self, across: F64, down: F64, snap: F64) -> Int {
  columns = 2.0 * F64(@span + 1)
  exact = (across - 0.5) * columns
  row = @rows[(down * F64(@rows.size)).to_int_clamped(0, @rows.size - 1)]
  nearest = row.landings.min_by(clicks => (F64(clicks) - exact).abs())
  if nearest is some(clicks) and (F64(clicks) - exact).abs() <= snap * columns { return clicks }
  exact.round().to_int_clamped(-@span, @span)
}
