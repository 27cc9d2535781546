import ./jobs { stuck_and_ignoring_four, stuck_boardroom, two_faults_one_excluded }

test "a code reads back as its job" (job: Job) {
  expect parse(write(job)) == job and write(job).size == 24
}

test "each kind of fault reads back at any severity, in any room" {
  faults = List.filled_by(101, it => Fault.stuck(it))
    + List.filled_by(86, it => Fault.crushed(it))
    + List.filled_by(5001, it => Fault.heater(it))
  place = each(Place.all)
  for fault in faults {
    job = Job { faults: Map.of([place], it => (it, fault)) }
    expect parse(write(job)) == job
  }
}

test "the largest job reads back" {
  faults = Map.of(Place.all[9..], place => (place, Fault.heater(5000)))
  job = Job { faults, excluded: Set.of(Place.all), ignored: 8 }
  expect parse(write(job)) == job
}

test "a job has one code, in whatever order it was put together" (job: Job) {
  faults = Map.of(job.faults.keys().reversed(), place => (place, job.faults[place]))
  excluded = Set.of(Place.all.reversed().filter(place => job.excluded.has(place)))
  expect write(Job { ..job, faults, excluded }) == write(job)
}

test "a code with any one character changed, missing or added is refused" (job: Job) {
  code = write(job)
  for at in 0..code.size {
    (before, after) = (code[..at], code[at + 1..])
    expect parse(before + after) is none
    for other in "0123456789abcdefABCDEFgoO -%é".chars {
      changed = "{before}{other}{after}"
      expect changed == code or parse(changed) is none
      expect parse("{code[..=at]}{other}{after}") is none
    }
  }
}

test "a made-up code with a true checksum is refused, or is some job's own" (bits: u64) {
  var bytes = List<u8>()
  bytes.put_be64(bits)
  bytes.put_be32(crc.crc32(0, bytes))
  code = codec.hex(bytes)
  expect (parse(code).map(job => write(job)) else code) == code
}

expect parse("") is none

test "no character of a code is kept for the settings, or for an empty place among the faults" {
  codes =
    Place.all.map(place => write(Job { faults: Map.of([place], it => (it, Fault.stuck(25))) }))
  for at in 0..24 { expect Set.of(codes.map(code => code[at])).size > 4 }
}

// Links that have been handed out have to go on working.
expect [stuck_boardroom(), two_faults_one_excluded(), stuck_and_ignoring_four(), Job {}].map(
  job => write(job)
)
  == [
    "212941adcce8e08d10759fd7", "94f6772a6d2eee6bb51242db", "61d901bd4e9eef444022f684",
    "4c48840a4c5e7bc0432afb08",
  ]
