#!/bin/sh
# Releases a separate program that imports the package. It has types that the package's own proofs
# aren't checked for, a test that may panic, and claims that rely on the package's.
set -eu
package=$PWD
folder=$(mktemp -d)
trap 'rm -rf "$folder"' EXIT
cd "$folder"
stet new app tool empty
cd app
stet add "$package" local/regroup

cat > src/main.stet <<'END'
must only panic explicitly

import local/regroup { Doubt, Field, Reading, Row }

type Measure = year | rainfall

fn is_year(number: F64) -> Bool { 1900.0 <= number <= 2100.0 }

fn doubt_of_rainfall(number: F64) -> Doubt? {
  if number < 0.0 { panic("the gauge is broken") }
  if number < 1900.0 { 1 } else { none }
}

fn read_weather(numbers: [F64]) -> Reading<Measure, F64> {
  regroup.read(numbers, [
    Field.new(Measure.year, is_year),
    Field.graded(Measure.rainfall, doubt_of_rainfall),
  ])
}

fn is_age(text: Str) -> Bool { text.to_int() is not none }

fn read_ages(lines: [Text]) -> Reading<Str, Text> {
  require lines.size <= 1_000_000
  claim never panics
  claim result.records.sum(record => record.cells.size) + result.skipped.size == lines.size

  regroup.read(lines, [Field<Str, Text>.new("age", is_age)])
}

fn count_unsure(lines: [Text]) -> Int {
  require lines.size <= 1_000_000
  claim never panics

  fields = [Field<Str, Text>.new("age", is_age), Field<Str, Text>.new("height", is_age)]
  regroup.assess(lines, fields, leeway: 0).unsure_values.size
}

fn weather_table(numbers: [F64]) -> List<Row<F64>> {
  claim every row in result { row.entries.size == 2 }

  fields = [Field.new(Measure.year, is_year), Field.graded(Measure.rainfall, doubt_of_rainfall)]
  regroup.read(numbers, fields).rows(fields)
}

fn count_rows(lines: [Text]) -> Int {
  require lines.size <= 1_000_000
  claim never panics

  fields = [Field<Str, Text>.new("age", is_age)]
  regroup.read(lines, fields).rows(fields).size
}

fn count_rows_by_float(lines: [Text], name: F64) -> Int {
  require lines.size <= 1_000_000
  claim never panics

  fields = [Field<F64, Text>.new(name, is_age)]
  regroup.read(lines, fields).rows(fields).size
}

fn main() {
  weather = read_weather([2020.0, 640.5, 0.0 / 0.0, 2021.0])
  lines: List<Text> = ["34", "Bo", "41"]
  Console.print("{weather.places} {weather.penalty.damage} {read_ages(lines).places}")
  Console.print("{count_unsure(lines[..2])} unsure")
  rows = weather_table([2020.0, 640.5, 2021.0])
  Console.print("{rows.map(row => row.entries.map(entry => entry else -1.0))} {count_rows(lines)}")
  Console.print("{count_rows_by_float(lines, 0.0 / 0.0)} rows under a NaN")
}
END

stet release
printed=$(out/main)
echo "$printed"
[ "$printed" = "[starts(0), joins(1), skipped, starts(0)] 5 [starts(0), skipped, starts(0)]
1 unsure
[[2020, 640.5], [2021, -1]] 2
2 rows under a NaN" ]
