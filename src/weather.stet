// Each day's rain and drying: the measurement if there is one, and otherwise the forecast.
import csv
import json { Json }
import time { Date }
import ./sheet { Problem, Row }
import ./soil { Depth }

pub const file = "weather.csv"

pub type Source = forecast | measured

// A row of the file. A cell may be blank, since a rain gauge says nothing about drying.
data Entry { date: Date, source: Source, rain_mm: Depth?, drying_mm: Depth? }
Entry is csv.Csv

pub data Reading { mm: Depth, source: Source }
pub data Day { date: Date, rain: Reading, drying: Reading }
pub Day is Json

pub type Weather { rain: Map<Date, Reading> = Map(), drying: Map<Date, Reading> = Map() }

// A later reading corrects an earlier one, unless that would put a forecast over a measurement.
fn record(edit readings: Map<Date, Reading>, date: Date, reading: Reading) {
  claim if reading.source == :measured { readings.get(date) == reading }
  claim if reading.source == :forecast {
    readings.get(date)
      == if (old readings).get(date) is some(known) and known.source == :measured {
        known
      } else {
        reading
      }
  }

  claim every other: Date {
    if other != date { readings.get(other) == (old readings).get(other) }
  }

  if reading.source == :forecast and readings.get(date)?.source == :measured { return }
  readings[date] = reading
}

pub fn parse(text: Str, today: Date) -> Weather {
  claim if succeeds { result.has_the_best_of(sheet.rows<Entry>(file, text)) }

  rows = sheet.rows<Entry>(file, text)
  var weather = Weather {}
  for at, row in rows {
    invariant weather.has_the_best_of(rows[..at])

    Entry { date, source, rain_mm, drying_mm } = row.value
    if source == :measured and date > today {
      fail Problem { file, line: row.line, message: "{date} can't have been measured yet" }
    }

    if rain_mm is some(mm) { record(edit weather.rain, date, Reading { mm, source }) }
    if drying_mm is some(mm) { record(edit weather.drying, date, Reading { mm, source }) }
  }

  weather
}

// Each amount is the last one that was measured for its day, or else the last one forecast.
spec fn Weather.has_the_best_of(self, rows: [Row<Entry>]) -> Bool {
  every date: Date {
    @rain.get(date) == best_reading(rows, date, :rain)
      and @drying.get(date) == best_reading(rows, date, :drying)
  }
}

spec fn best_reading(rows: [Row<Entry>], date: Date, quantity: Quantity) -> Reading? {
  last_reading(rows, date, quantity, :measured) else last_reading(rows, date, quantity, :forecast)
}

spec fn last_reading(
  rows: [Row<Entry>],
  date: Date,
  quantity: Quantity,
  source: Source,
) -> Reading? {
  claim if result is some(reading) { reading.source == source }

  entry = (try rows.last()).value
  cell = match quantity {
    :rain => entry.rain_mm
    :drying => entry.drying_mm
  }

  if entry.date == date and entry.source == source and cell is some(mm) {
    return Reading { mm, source }
  }

  last_reading(rows[..rows.size - 1], date, quantity, source)
}

// Fails for a day that the file leaves out, since any guess would be carried on in the soil.
pub fn Weather.on(self, date: Date) -> Day {
  claim succeeds == (@rain.has(date) and @drying.has(date))
  claim if succeeds {
    result.date == date
      and result.rain.mm.units == @rain_on(date)
      and result.drying.mm.units == @drying_on(date)
  }

  rain = @rain.get(date) else fail Problem { file, message: "there's no rain_mm for {date}" }
  drying = @drying.get(date) else fail Problem { file, message: "there's no drying_mm for {date}" }
  Day { date, rain, drying }
}

pub fn Weather.rain_if_known(self, date: Date) -> Depth? { @rain.get(date)?.mm }
pub fn Weather.drying_if_known(self, date: Date) -> Depth? { @drying.get(date)?.mm }

// An amount that's missing is 0. That won't do for the moisture, but the days before a soil check
// needn't be in the file.
pub fn Weather.as_far_as_known(self, date: Date) -> Day {
  nothing = Reading { mm: 0, source: :forecast }
  Day { date, rain: @rain.get(date) else nothing, drying: @drying.get(date) else nothing }
}

// Returns those of these earlier days that the file no longer has.
pub fn Weather.deleted(self, earlier: [Day]) -> List<Day> {
  earlier.filter(day => @find(day.date) is none)
}

// These two are in hundredths of a millimeter.
pub spec fn Weather.rain_on(self, date: Date) -> Int { @rain.get(date)?.mm.units else 0 }
pub spec fn Weather.drying_on(self, date: Date) -> Int { @drying.get(date)?.mm.units else 0 }

pub spec fn Weather.has_drying(self, date: Date) -> Bool { @drying.has(date) }

// Returns those of these days that have both their rain and their drying.
pub fn Weather.days(self, first: Date, last: Date) -> List<Day> {
  first.through(last).filter_map(date => @find(date))
}

fn Weather.find(self, date: Date) -> Day? {
  Day { date, rain: try @rain.get(date), drying: try @drying.get(date) }
}

// Returns the weather as it would be if these earlier readings had never been revised.
pub fn Weather.reverted(self, earlier: [Day]) -> Weather {
  var weather = copy self
  for day in earlier {
    weather.rain[day.date] = day.rain
    weather.drying[day.date] = day.drying
  }

  weather
}

pub type Quantity = rain | drying
pub data Revision { date: Date, quantity: Quantity, was: Reading, now: Reading }

// Returns the amounts that have changed since these earlier readings, for the days before today.
pub fn Weather.revisions(self, earlier: [Day], today: Date) -> List<Revision> {
  var found = List<Revision>()
  for was in earlier.filter(day => day.date < today) {
    now = @find(was.date) else continue
    found.push(Revision { date: was.date, quantity: :rain, was: was.rain, now: now.rain })
    found.push(Revision { date: was.date, quantity: :drying, was: was.drying, now: now.drying })
  }

  found.filter(revision => revision.was.mm != revision.now.mm)
}
