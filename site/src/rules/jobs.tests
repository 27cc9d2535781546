// Three jobs that many tests share. The first has the fault that the page opens on.
pub fn stuck_boardroom() -> Job {
  Job { faults: Map.of([Place.boardroom], it => (it, Fault.stuck(25))) }
}

pub fn two_faults_one_excluded() -> Job {
  var faults = stuck_boardroom().faults
  faults[:support] = :crushed(85)
  Job { faults, excluded: Set.of([Place.support]) }
}

pub fn stuck_and_ignoring_four() -> Job { Job { ..stuck_boardroom(), ignored: 4 } }

fn drawn_jobs() -> List<Job> { List.filled_by(500, seed => Job.draw(seed)) }

test "a drawn job has two or three of the mystery's faults, and one excluded room" {
  for job in drawn_jobs() {
    expect job.faults.all((place, fault) => hidden_faults(place).has(fault))
    expect job.excluded.size == 1 and job.ignored == 1
  }

  expect Set.of(drawn_jobs().map(job => job.faults.size)) == Set.of([2, 3])
}

test "any room may be drawn with any kind of fault, or be excluded, whether faulty or sound" {
  place = each(Place.all)
  jobs = drawn_jobs()
  expect Set.of(jobs.filter_map(job => job.faults.get(place)?.kind())).size == 3
  for is_faulty in [false, true] {
    expect jobs.any(job => job.excluded.has(place) and job.faults.has(place) == is_faulty)
  }
}

test "a floor can be set as a job with up to three faults" {
  var floor = Floor()
  for count, place in Place.all[..4] {
    expect Job.of_floor(floor)?.faults.size == count
    floor.set_fault(place, :heater(2500))
  }

  expect Job.of_floor(floor) is none
}

test "the floor that a job opens on would be set as that same job" (job: Job) {
  expect Job.of_floor(job.session().floor) == job
}

test "a job's faults and settings are in force from 9:00" {
  history = Job { ..two_faults_one_excluded(), ignored: 4 }.session().history
  expect history.size == 151
  expect history[..=60] == Job {}.session().history[..=60]
  expect history[61..].all(sample => sample.ignored == 4 and sample.excluded.has(:support))
  expect stuck_boardroom().session() == Session.with_fault(:boardroom, :stuck(25), 60, 90)
}

test "a job opens at the pressure that its faults and settings lead to" {
  expect [stuck_boardroom(), stuck_and_ignoring_four(), Job {}].map(
    job => Int(job.session().floor.controller.pressure)
  ) == [400, 133, 143]
}
