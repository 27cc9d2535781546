// The code that carries a job in a link. The job is packed into 64 bits, which are scrambled and
// then followed by their checksum. Instructors keep their links, so none of this may change.
import codec
import crc
import ./controller { Ignored }
import ./faults { Crush, Fault, HeaterWatts }
import ./jobs { Job, most_faults }
import ./places { Percent, Place, room_count }

// Every code is the same length, so that doesn't tell how many faults it has.
pub fn write(job: Job) -> Text {
  var bytes = List<u8>()
  bytes.put_be64(stir(pack(job) ^ mask, scrambler))
  bytes.put_be32(crc.crc32(0, bytes))
  codec.hex(bytes)
}

// Gives none if the code is damaged.
pub fn parse(code: Str) -> Job? {
  claim if result is some(job) { write(job) == code }

  bytes = try codec.from_hex(code)
  job = try unpack(stir(try bytes.be64(0), unscrambler) ^ mask)

  // This checks the length, the checksum and the letters' case all at once.
  if write(job) == code { job } else { none }
}

// Without this, a sound floor that ignores nothing would be all zeros.
const mask: u64 = 0x6a09_e667_f3bc_c908

// Each of these undoes the other, since their product wraps round to 1.
const scrambler: u64 = 0x9e37_79b9_7f4a_7c15
const unscrambler: u64 = 0xf1de_83e1_9937_733d

// Spreads each bit over all the others, so that jobs that are alike get codes that aren't.
fn stir(take bits: u64, factor: u64) -> u64 {
  for _ in 0..2 { bits = (bits ^ (bits >> 32)) *% factor }
  bits ^ (bits >> 32)
}

// From the top, there are 16 bits for each fault, one for each room's vote and 4 for the ignored.
fn pack(job: Job) -> u64 {
  numbers = Place.all.filter_map(place => job.faults.get(place).map(it => number_of(place, it)))
  var bits: u64 = 0
  for slot in 0..most_faults { bits = (bits << 16) | u64(numbers.get(slot) else no_fault) }
  for place in Place.all {
    bits = (bits << 1) | (if job.excluded.has(place) { 1 } else { 0 })
  }

  (bits << 4) | u64(job.ignored)
}

fn unpack(take bits: u64) -> Job? {
  ignored = try Ignored.of(Int(bits & 0xf))
  bits >>= 4

  var excluded = Set<Place>(), faults = Map<Place, Fault>()
  for place in reverse Place.all {
    if (bits & 1) == 1 { excluded.add(place) }
    bits >>= 1
  }

  for _ in 0..most_faults {
    number = Int(bits & 0xffff)
    if number != no_fault {
      faults[Place.all[number % room_count]] = try fault_of(number)
    }

    bits >>= 16
  }

  Job { faults, excluded, ignored }
}

// The faults are numbered by severity: first the stuck dampers, then the ducts, then the heaters.
const first_crush = 101
const first_heater = 187
const no_fault = 0xffff

fn number_of(place: Place, fault: Fault) -> Int {
  level: Int = match fault {
    :stuck(opening) => opening
    :crushed(lost) => first_crush + lost
    :heater(watts) => first_heater + watts
  }

  level * room_count + Int(place)
}

fn fault_of(number: Int) -> Fault? {
  level = number / room_count
  if level < first_crush { return :stuck(try Percent.of(level)) }
  if level < first_heater { return :crushed(try Crush.of(level - first_crush)) }
  :heater(try HeaterWatts.of(level - first_heater))
}
