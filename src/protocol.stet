// Parses a line into a command. Each number's range is checked here, where it comes in.
import ./load { Load }
import ./nameplate { Factor, Limit, MeterConstant, Nameplate, Rating, Serial }
import ./point { Point }
import ./refusal { Refusal }
import ./timing { Target }
import ./units { Amps, Degrees, Percent, Seconds, Thousandths, Volts }

// With this bound, no caller could send enough commands to overflow the source's total.
pub type Skip = Seconds where it <= 1_000_000_000

pub type Command =
  | connect(Nameplate)
  | disconnect(Serial)
  | meters
  | voltage(Volts)
  | current(Amps)
  | phase(Degrees)
  | output(is_on: Bool)
  | status
  | skip(Skip)
  | run(Target?)
  | abort
  | result(number: Int)
  | reset
  | point(Point)
  | plan
  | clear_plan
  | test
  | next(point: Int?)
  | report(number: Int)
  | meter_report(number: Int, serial: Serial)

type Verb =
  | connect
  | disconnect
  | meters
  | voltage
  | current
  | phase
  | output
  | status
  | skip
  | run
  | abort
  | result
  | reset
  | point
  | plan
  | test
  | next
  | report

pub fn parse(line: Str) -> Command fails Refusal {
  words = line.words().list()
  first = words.first() else fail Refusal.unknown
  verb = Verb.from_name(first.lower_ascii()) else fail Refusal.unknown
  match (verb, words[1..]) {
    (:connect, [serial, constant, rating, limit]) => :connect(Nameplate {
      serial: parse_serial(serial),
      constant: MeterConstant.of(parse_whole(constant)) else fail Refusal.value,
      rating: Rating.of(parse_thousandths(rating)) else fail Refusal.value,
      limit: Limit.of(parse_percent(limit)) else fail Refusal.value,
    })
    (:disconnect, [serial]) => :disconnect(parse_serial(serial))
    (:meters, []) => :meters
    (:voltage, [volts]) => :voltage(parse_volts(volts))
    (:current, [amps]) => :current(parse_amps(amps))
    (:phase, [angle]) => :phase(parse_degrees(angle))
    (:output, [position]) => :output(parse_switch(position))
    (:status, []) => :status
    (:skip, [seconds]) => :skip(Skip.of(parse_thousandths(seconds)) else fail Refusal.value)
    (:run, []) => :run(none)
    (:run, [target]) => :run(Target.of(parse_percent(target)) else fail Refusal.value)
    (:abort, []) => :abort
    (:result, [number]) => :result(parse_whole(number))
    (:reset, []) => :reset
    (:point, [volts, amps, angle]) => :point(Point { load: parse_load(volts, amps, angle) })
    (:point, [volts, amps, angle, factor]) => :point(Point {
      load: parse_load(volts, amps, angle),
      factor: Factor.of(parse_thousandths(factor)) else fail Refusal.value,
    })
    (:plan, []) => :plan
    (:plan, [word]) => if word.lower_ascii() == "clear" { :clear_plan } else { fail Refusal.value }
    (:test, []) => :test
    (:next, []) => :next(none)
    (:next, [point]) => :next(parse_whole(point))
    (:report, [number]) => :report(parse_whole(number))
    (:report, [number, serial]) => :meter_report(parse_whole(number), parse_serial(serial))
    else => fail Refusal.arguments
  }
}

fn parse_serial(word: Str) -> Serial { Serial.of(word) else fail Refusal.value }

fn parse_whole(word: Str) -> Int { word.parse_digits(10) else fail Refusal.value }

fn parse_thousandths(word: Str) -> Thousandths { Thousandths.read(word) else fail Refusal.value }

fn parse_percent(word: Str) -> Percent { Percent.read(word) else fail Refusal.value }

fn parse_volts(word: Str) -> Volts { Volts.of(parse_thousandths(word)) else fail Refusal.value }

fn parse_amps(word: Str) -> Amps { Amps.of(parse_thousandths(word)) else fail Refusal.value }

fn parse_degrees(word: Str) -> Degrees {
  Degrees.of(parse_thousandths(word)) else fail Refusal.value
}

fn parse_load(volts: Str, amps: Str, angle: Str) -> Load {
  Load { voltage: parse_volts(volts), current: parse_amps(amps), phase: parse_degrees(angle) }
}

fn parse_switch(word: Str) -> Bool {
  match word.lower_ascii() {
    "on" => true
    "off" => false
    else => fail Refusal.value
  }
}
