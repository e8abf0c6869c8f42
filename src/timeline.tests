import ./samples { dated_permit, march, sample_permit }

fn source(start: Int, end: Int, energy: Int) -> Source {
  Source { span: Span { start, end }, energy }
}

test "a source counts from its first minute, and not in the minute that it ends" {
  sources = [source(0, 11, 1), source(12, 14, 10), source(13, 99, 100), source(0, 10, 1000)]
  expect energy_by_minute(sources, Span { start: 10, end: 15 }) == [1, 0, 10, 110, 100]
}

test "a period ends when the limit or the machines change, and idle minutes have none" {
  flats = sample_permit().neighbors[0]
  own = [source(400, 430, 5), source(430, 440, 5), source(450, 460, 7)]
  found = periods(sample_permit(), flats, own, [source(435, 455, 1)], Span { start: 400, end: 460 })
  expect found.map(period => (period.span.start, period.span.end, Int(period.energy), period.limit))
    == [
      (400, 420, 5, 50),
      (420, 430, 5, 75),
      (430, 435, 5, 75),
      (435, 440, 6, 75),
      (450, 455, 8, 75),
      (455, 460, 7, 75),
    ]
}

test "a period goes on past midnight if its entry and its limit do" {
  var permit = dated_permit()
  permit.neighbors[0].calendar[1].days = [:sat, :sun]
  night = Span { start: march("06T23:00").minute, end: march("07T01:00").minute }
  expect periods(permit, permit.neighbors[0], [Source { span: night, energy: 5 }], [], night)
    == [Period { span: night, energy: 5, limit: 55, entry: 1 }]
}
