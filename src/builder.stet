// Turns the week into load files. The splitter proposes them, and the checker decides.
import crc
import ./activities { Week }
import ./checker { arrives_in_time, check_loads, check_sending, expand, runs_before, same_commands }
import ./contacts { Contact, Sending }
import ./dictionary { Dictionary }
import ./equipment { ends_safe }
import ./load_file { Codec, Flaw, Label, Load }
import ./schedule { Schedule }
import ./sequences { Ticks }
import ./source { Mistake }
import ./splitting { NoContact, NoSafeStop }

// The files in order, what each reads back as, and how each is sent if contacts were given.
pub data Build { files: List<List<u8>>, loads: List<Load>, sendings: List<Sending>? }

// Fails with a `Hazard` if the week is unsafe, and with a `Mistake` if it can't be split.
pub fn build(
  codec: Codec,
  week: Week,
  contacts: List<Contact>? = none,
  send_after: Ticks? = none,
) -> Build {
  claim if succeeds {
    result.files.size == result.loads.size
      and every i in 0..result.files.size { codec.decode(result.files[i]) == result.loads[i] }
  }

  claim if succeeds { check_loads(codec.dictionary, result.loads) succeeds }
  claim if succeeds {
    same_commands(expand(result.loads), week.schedule.timeline())
  }

  claim if succeeds and contacts is some(listed) {
    result.sendings == check_sending(listed, result.loads, send_after)
  }

  // The claims below repeat what the checks imply, in an operator's terms, so that a slip in a
  // check can't hide.

  // Whichever load is the last to arrive, nothing is left unsafe.
  claim if succeeds {
    every load in result.loads {
      if load.schedule.timeline() returns events { ends_safe(codec.dictionary, events) }
    }
  }

  // Every command of a load runs before every command of a later one.
  claim if succeeds {
    every j in 0..result.loads.size {
      every i in 0..j {
        runs_before(result.loads[i].schedule, result.loads[j].schedule)
      }
    }
  }

  // No file makes the satellite run a command with an argument that's out of range.
  claim if succeeds {
    every load in result.loads {
      if load.schedule.timeline() returns events {
        every event in events { event.is_in_range(codec.dictionary) }
      }
    }
  }

  // No file overflows the satellite's memory.
  claim if succeeds {
    every file in result.files { file.size <= codec.dictionary.limits.bytes }
  }

  // Given contacts, every load can be on board in time, without disturbing the one before.
  claim if succeeds and contacts is some(listed) {
    result.sendings is some(plan)
      and plan.size == result.loads.size
      and every at, sending in plan { arrives_in_time(listed, result.loads, at, sending) }
  }

  dictionary = codec.dictionary
  requested = week.schedule.timeline()
  equipment.check(dictionary, requested)

  portions = splitting.split(
    dictionary, week.schedule, requested, contacts, send_after,
  ) catch failure {
    fail match failure {
      NoSafeStop(stretch) => too_large(dictionary, week, stretch)
      NoContact(stuck) => unsendable(week, stuck)
    }
  }

  files = encode(codec, portions)
  {
    loads = files.map(file => codec.decode(file))
    check_loads(dictionary, loads)
    checker.check_request(dictionary, expand(loads), requested)
    Build {
      sendings: contacts.map(listed => check_sending(listed, loads, send_after)),
      files,
      loads,
    }
  } catch Flaw { message } {
    panic("the loads failed their own check: {message}")
  }
}

fn encode(codec: Codec, portions: [Schedule]) -> List<List<u8>> {
  bodies = portions.map(portion => load_file.encode_body(codec.dictionary, portion))

  // The id comes from the contents, so the same inputs always give the same files.
  var id: u32 = 0
  for body in bodies { id = crc.crc32(id, body) }

  List.filled_by(bodies.size, at => {
    codec.frame(Label { build: id, number: u32(at + 1), count: u32(bodies.size) }, bodies[at])
  })
}

fn too_large(dictionary: Dictionary, week: Week, stretch: NoSafeStop) -> Mistake {
  calls = week.schedule.portion(stretch.start, stretch.end)
  Mistake {
    line: week.lines[stretch.start],
    message: "there's no safe place to stop from tick {calls.first_tick()} to {calls.last_tick()},"
      + " and that stretch needs {stretch.room.excess(dictionary.limits)}",
  }
}

fn unsendable(week: Week, stuck: NoContact) -> Mistake {
  tick = week.schedule.calls[stuck.position].tick
  Mistake {
    line: week.lines[stuck.position],
    message: "no contact can carry the activity at tick {tick}",
  }
}
