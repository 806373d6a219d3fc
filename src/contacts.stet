// The ground contacts, and when they can carry a load.
import ./sequences { Ticks, parse_ticks }
import ./source { Line }

// Bytes per tick.
pub type Rate = Int where it >= 1

// Both ticks are included.
pub data Contact { first: Ticks, last: Ticks, station: Text, rate: Rate } where first <= last

spec fn is_written(contact: Contact, line: Line) -> Bool {
  line.rest.size == 3
    and parse_ticks(line.first) == contact.first
    and parse_ticks(line.rest[0]) == contact.last
    and line.rest[1] == contact.station
    and source.parse_number(line.rest[2]) == contact.rate
}

// Returns the contacts in the order that they're listed.
pub fn parse(text: Str) -> List<Contact> {
  claim if succeeds {
    result.size == source.lines(text).size
      and every at, line in source.lines(text) { is_written(result[at], line) }
  }

  source.lines(text).map(line => parse_contact(line))
}

fn parse_contact(line: Line) -> Contact {
  usage = "expected: FIRST_TICK LAST_TICK STATION BYTES_PER_TICK"
  [last_word, station_word, rate_word] = line.rest else fail line.mistake(usage)
  first = parse_ticks(line.first) else fail line.mistake(usage)
  last = parse_ticks(last_word) else fail line.mistake(usage)
  if last < first {
    fail line.mistake("a contact's last tick can't be before its first")
  }

  station = line.name(station_word)
  rate = source.parse_number(rate_word) else fail line.mistake("'{rate_word}' isn't a number")
  if rate < 1 { fail line.mistake("a rate can't be below 1 byte per tick") }
  Contact { first, last, station, rate }
}

// The ticks when the satellite can take a load, with both ends included. It may have none.
pub data Gap { first: Ticks, last: Int }

// `previous_end` is the last tick of the load before, if there is one.
pub fn Gap.between(previous_end: Ticks?, next_start: Ticks) -> Gap {
  claim never panics

  // No tick comes after the last possible one.
  if previous_end == Int.max_value() { return Gap { first: Int.max_value(), last: -1 } }
  Gap { first: if previous_end is some(end) { end + 1 } else { 0 }, last: next_start - 1 }
}

// How a load is sent. `to` is the last tick of sending, and `backups` counts the other contacts
// that could carry it.
pub data Sending { station: Text, from: Ticks, to: Int, backups: Size }

// The ticks `from..=to` are in both the contact and the gap, and are just enough for the bytes.
pub spec fn Contact.sends(self, gap: Gap, bytes: Int, from: Int, to: Int) -> Bool {
  @first <= from
    and to <= @last
    and gap.first <= from
    and to <= gap.last
    and (to - from) * @rate < bytes <= (to - from + 1) * @rate
}

pub spec fn Contact.can_carry(self, gap: Gap, bytes: Int) -> Bool {
  any from: Int {
    any to: Int { @sends(gap, bytes, from, to) }
  }
}

fn Contact.earliest_start(self, gap: Gap) -> Ticks { max(@first, gap.first) }

// The most bytes that it can send in the gap. This is negative if the two are apart.
fn Contact.capacity(self, gap: Gap) -> i128 {
  claim every bytes: Size { (bytes <= result) == @can_carry(gap, bytes) } by {
    spec from = max(@first, gap.first)
    prove if bytes <= result { @sends(gap, bytes, from, from + bytes.ceil_div(@rate) - 1) }
  }

  (i128(min(@last, gap.last)) - @earliest_start(gap) + 1) * @rate
}

fn Contact.earliest_end(self, gap: Gap, bytes: Size) -> Int? {
  claim if result is some(end) { @sends(gap, bytes, @earliest_start(gap), end) }
  claim every from: Int {
    every to: Int {
      if @sends(gap, bytes, from, to) { result is some(end) and end <= to }
    }
  }

  claim (result is not none) == @can_carry(gap, bytes)

  if bytes > @capacity(gap) { return none }
  @earliest_start(gap) + (bytes.ceil_div(@rate) - 1)
}

// No contact can finish before `end`, and none that's listed before `chosen` can even match it.
spec fn is_soonest(contacts: [Contact], gap: Gap, bytes: Int, chosen: Int, end: Int) -> Bool {
  every at, contact in contacts {
    every from: Int {
      every to: Int {
        if contact.sends(gap, bytes, from, to) { end < to or (end == to and chosen <= at) }
      }
    }
  }
}

// Chooses the contact where sending ends soonest, and on a tie the one that's listed first.
pub fn choose(contacts: [Contact], gap: Gap, bytes: Size) -> Sending? {
  claim (result is not none) == any contact in contacts { contact.can_carry(gap, bytes) }
  claim if result is some(sending) {
    any at, contact in contacts {
      contact.station == sending.station
        and contact.sends(gap, bytes, sending.from, sending.to)
        and is_soonest(contacts, gap, bytes, at, sending.to)
    }
  }

  claim if result is some(sending) {
    sending.backups + 1 == contacts.count(contact => contact.can_carry(gap, bytes))
  }

  var best: (Size, Int)? = none, able = 0
  for at, contact in contacts {
    invariant able == contacts[..at].count(each => each.can_carry(gap, bytes))
    invariant (best is none) == (able == 0)
    invariant if best is some((leader, soonest)) {
      leader < at
        and contacts[leader].sends(gap, bytes, contacts[leader].earliest_start(gap), soonest)
        and is_soonest(contacts[..at], gap, bytes, leader, soonest)
    }

    end = contact.earliest_end(gap, bytes) else continue
    able += 1
    if best is some((_, soonest)) and soonest <= end { continue }
    best = (at, end)
  }

  (chosen, to) = try best
  contact = contacts[chosen]
  Sending { station: contact.station, from: contact.earliest_start(gap), to, backups: able - 1 }
}

// The size of the largest load that can be sent in the gap.
pub fn capacity(contacts: [Contact], gap: Gap) -> i128 {
  claim every bytes: Size {
    if bytes > 0 {
      (bytes <= result) == any contact in contacts { contact.can_carry(gap, bytes) }
    }
  }

  var most: i128 = 0
  for contact in contacts { most = max(most, contact.capacity(gap)) }

  most
}
