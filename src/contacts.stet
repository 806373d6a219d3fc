// The ground contacts, and when they can carry a load.
import ./sequences { Ticks, parse_ticks }
import ./source { Line }

// Bytes per tick.
pub type Rate = Int where it >= 1

// Both ticks are included.
pub data Contact { first: Ticks, last: Ticks, station: Text, rate: Rate } where first <= last

// Returns the contacts in the order that they're listed.
pub fn parse(text: Str) -> List<Contact> { source.lines(text).map(line => parse_contact(line)) }

fn parse_contact(line: Line) -> Contact {
  usage = "expected: FIRST_TICK LAST_TICK STATION BYTES_PER_TICK"
  [last_word, station_word, rate_word] = line.rest else fail line.mistake(usage)
  first = parse_ticks(line.first) else fail line.mistake(usage)
  last = parse_ticks(last_word) else fail line.mistake(usage)
  if last < first {
    fail line.mistake("a contact's last tick can't be before its first")
  }

  station = line.name(station_word)
  rate = source.parse_number(rate_word) else fail line.mistake("'{rate_word}' isn't a number")
  if rate < 1 { fail line.mistake("a rate can't be below 1 byte per tick") }
  Contact { first, last, station, rate }
}
