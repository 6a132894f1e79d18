// Parses a line into a command. Each number's range is checked here, where it comes in.
import ./nameplate { Limit, MeterConstant, Nameplate, Rating, Serial }
import ./refusal { Refusal }
import ./units { Percent, Thousandths }

pub type Command = connect(Nameplate) | disconnect(Serial) | meters

type Verb = connect | disconnect | meters

pub fn parse(line: Str) -> Command fails Refusal {
  words = line.words().list()
  first = words.first() else fail Refusal.unknown
  verb = Verb.from_name(first.lower_ascii()) else fail Refusal.unknown
  match (verb, words[1..]) {
    (:connect, [serial, constant, rating, limit]) => :connect(Nameplate {
      serial: Serial.of(serial) else fail Refusal.value,
      constant: MeterConstant.of(parse_whole(constant)) else fail Refusal.value,
      rating: Rating.of(parse_decimal<Thousandths>(rating)) else fail Refusal.value,
      limit: Limit.of(parse_decimal<Percent>(limit)) else fail Refusal.value,
    })
    (:disconnect, [serial]) => :disconnect(Serial.of(serial) else fail Refusal.value)
    (:meters, []) => :meters
    else => fail Refusal.arguments
  }
}

fn parse_whole(word: Str) -> Int { word.parse_digits(10) else fail Refusal.value }

fn parse_decimal<D: Decimal>(word: Str) -> D { D.read(word) else fail Refusal.value }
