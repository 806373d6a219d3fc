// The ground contacts, and when they can carry a load.
import ./sequences { Ticks, parse_ticks }
import ./source { Line }

// Bytes per tick.
pub type Rate = Int where it >= 1

// Both ticks are included.
pub data Contact { first: Ticks, last: Ticks, station: Text, rate: Rate } where first <= last

// Returns the contacts in the order that they're listed.
pub fn parse(text: Str) -> List<Contact> { source.lines(text).map(line => parse_contact(line)) }

fn parse_contact(line: Line) -> Contact {
  usage = "expected: FIRST_TICK LAST_TICK STATION BYTES_PER_TICK"
  [last_word, station_word, rate_word] = line.rest else fail line.mistake(usage)
  first = parse_ticks(line.first) else fail line.mistake(usage)
  last = parse_ticks(last_word) else fail line.mistake(usage)
  if last < first {
    fail line.mistake("a contact's last tick can't be before its first")
  }

  station = line.name(station_word)
  rate = source.parse_number(rate_word) else fail line.mistake("'{rate_word}' isn't a number")
  if rate < 1 { fail line.mistake("a rate can't be below 1 byte per tick") }
  Contact { first, last, station, rate }
}

// The ticks when the satellite can take a load, with both ends included. It may have none.
pub data Gap { first: Ticks, last: Int }

// `previous_end` is the last tick of the load before, if there is one.
pub fn Gap.between(previous_end: Ticks?, next_start: Ticks) -> Gap {
  Gap { first: if previous_end is some(end) { end + 1 } else { 0 }, last: next_start - 1 }
}

// How a load is sent. `to` is the last tick of sending, and `backups` counts the other contacts
// that could carry it.
pub data Sending { station: Text, from: Ticks, to: Int, backups: Size }

fn Contact.earliest_start(self, gap: Gap) -> Ticks { max(@first, gap.first) }

// The most bytes that it can send in the gap. This is negative if the two are apart.
fn Contact.capacity(self, gap: Gap) -> i128 {
  (i128(min(@last, gap.last)) - @earliest_start(gap) + 1) * @rate
}

fn Contact.earliest_end(self, gap: Gap, bytes: Size) -> Int? {
  if bytes > @capacity(gap) { return none }
  @earliest_start(gap) + (bytes.ceil_div(@rate) - 1)
}

// Chooses the contact where sending ends soonest, and on a tie the one that's listed first.
pub fn choose(contacts: [Contact], gap: Gap, bytes: Size) -> Sending? {
  var best: (Size, Int)? = none, able = 0
  for at, contact in contacts {
    end = contact.earliest_end(gap, bytes) else continue
    able += 1
    if best is some((_, soonest)) and soonest <= end { continue }
    best = (at, end)
  }

  (chosen, to) = try best
  contact = contacts[chosen]
  Sending { station: contact.station, from: contact.earliest_start(gap), to, backups: able - 1 }
}

// The size of the largest load that can be sent in the gap.
pub fn capacity(contacts: [Contact], gap: Gap) -> i128 {
  var most: i128 = 0
  for contact in contacts { most = max(most, contact.capacity(gap)) }
  most
}
