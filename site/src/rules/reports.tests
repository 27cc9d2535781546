import ./controller { Ignored }
import ./faults { Kind }
import ./floor { Floor }
import ./jobs { stuck_and_ignoring_four, stuck_boardroom, two_faults_one_excluded }
import ./service { Action, at, run_until }
import ./work { DamperTest }

const free_boardroom = Action.repair(:stuck, :boardroom)

// Takes each action at its minute, and signs off at `end`.
fn played(job: Job, actions: [(Int, Action)], end: Int) -> Report {
  var call = ServiceCall(job)
  for (minute, action) in actions {
    run_until(edit call, minute)
    call.act(action)
  }

  run_until(edit call, end)
  call.sign_off()
  Report(call)
}

fn numbers(report: Report) -> List<Int> { report.unmet.map(condition_number) }

test "the right repair passes only once the room and the fan have recovered" {
  early = played(stuck_boardroom(), [(at(10, 30), free_boardroom)], at(11, 0))
  expect numbers(early) == [5, 6] and early.unmet[1] == :pressure(284, 149)
  later = played(stuck_boardroom(), [(at(10, 30), free_boardroom)], at(12, 0))
  expect later.is_passed() and later.minutes == 90 and later.wasted_watt_hours == 405
}

test "a needless repair fails a call, even once the right one has been made" {
  actions = [(at(10, 30), Action.repair(:crushed, :boardroom)), (at(11, 30), free_boardroom)]
  report = played(stuck_boardroom(), actions, at(13, 30))
  expect report.unmet == [:needless_repairs([:boardroom])]
  expect report.log.map(line => line.1) == [:needless, :done]
}

test "a workaround that's left in place fails a call" {
  expect numbers(played(two_faults_one_excluded(), [(at(10, 30), free_boardroom)], at(12, 30)))
    == [1, 3, 5]
  report = played(stuck_and_ignoring_four(), [(at(10, 30), free_boardroom)], at(12, 30))
  expect report.unmet == [:ignoring(4)] and report.wasted_watt_hours == -131
}

test "a call may ignore no request or one, but not two" {
  ignored = each(0, 1, 2)
  expect played(Job {}, [(at(10, 30), Action.ignore(ignored))], at(10, 30)).is_passed()
    == (ignored < 2)
}

test "work that would end after 14:30 is unfinished, and isn't needless" {
  (action, minutes) = each((Action.repair(:heater, :legal), 30), (Action.test(:sweep, :legal), 10))
  late = played(Job {}, [(at(14, 31) - minutes, action)], at(15, 0))
  expect late.log[0].1 == :unfinished and late.minutes == 240 and not numbers(late).has(2)
  expect played(Job {}, [(at(14, 30) - minutes, action)], at(15, 0)).log[0].1 != :unfinished
}

test "a drawn job can be passed, with time to sweep each faulty room first" {
  job = Job.draw(each(0..100))
  var call = ServiceCall(job)
  for place in job.excluded { call.act(:exclude(place, false)) }
  for place, fault in job.faults {
    call.act(:test(:sweep, place))
    call.run(10)
    call.act(:repair(fault.kind(), place))
    call.run(30)
  }

  call.run(240)
  expect Report(call).is_passed()
}

// The steps keep to the jobs' two faulty rooms and a sound one, so that repairs are often right.
const rooms: List<Place> = [:boardroom, :support, :legal]

type Which = Int where 0 <= it <= 2
type Minutes = Int where 0 <= it <= 90

type Step =
  | wait(Minutes)
  | test(DamperTest, Which)
  | repair(Kind, Which)
  | exclude(Which, Bool)
  | ignore(Ignored)
  | sign_off

fn some_job(which: Which) -> Job {
  [stuck_boardroom(), two_faults_one_excluded(), Job { ignored: 0 }][which]
}

// Time passes in ticks of up to `tick` minutes, as it does at the page's speeds.
fn report_after(job: Job, steps: [Step], tick: Int) -> Report {
  var call = ServiceCall(job)
  for step in steps {
    match step {
      :wait(minutes) => for done in 0..minutes by tick { call.run(min(tick, minutes - done)) }
      :test(test, i) => call.act(:test(test, rooms[i]))
      :repair(kind, i) => call.act(:repair(kind, rooms[i]))
      :exclude(i, is_excluded) => call.act(:exclude(rooms[i], is_excluded))
      :ignore(count) => call.act(:ignore(count))
      :sign_off => call.sign_off()
    }
  }

  Report(call)
}

test "the report doesn't depend on how fast the clock ran" (which: Which, steps: List<Step>) {
  by_minutes = report_after(some_job(which), steps, 1)
  for tick in [5, 60] {
    expect report_after(some_job(which), steps, tick) == by_minutes
  }
}

// A call as README.md tells it, on two bare floors. Its repair is one Close after another.
data Model {
  floor: Floor = Floor(),
  sound: Floor = Floor(),
  wasted: Int = 0,
  repair: (Kind, Place, Int)? = none,
  was_needless: Bool = false,
}

fn Model.pass_minute(edit self) {
  if @floor.minute == at(14, 30) { return }
  if @repair is some((_, place, _)) { @floor.start_test(:close, place) }
  if @floor.minute >= at(10, 30) { @wasted += @floor.air.fan_watts() - @sound.air.fan_watts() }
  @floor.advance()
  @sound.advance()
  (kind, place, due) = @repair else return
  if @floor.minute < due { return }
  if @floor.room(place).fault?.kind() == kind {
    @floor.set_fault(place, none)
  } else {
    @was_needless = true
  }

  @repair = none
}

fn model_after(job: Job, steps: [Step]) -> Model {
  var model = Model {}
  for _ in 0..60 { model.pass_minute() }
  for place, fault in job.faults { model.floor.set_fault(place, fault) }
  for place in job.excluded { model.floor.set_excluded(place, true) }
  model.floor.set_ignored(job.ignored)
  for _ in 0..90 { model.pass_minute() }
  for step in steps {
    is_free = model.repair is none and model.floor.work is none
    if model.floor.minute == at(14, 30) or (is_free and step == :sign_off) { break }
    match step {
      :wait(minutes) => for _ in 0..minutes { model.pass_minute() }
      :test(test, i) if is_free => model.floor.start_test(test, rooms[i])
      :repair(kind, i) if is_free => model.repair = (kind, rooms[i], model.floor.minute + 30)
      :exclude(i, is_excluded) => model.floor.set_excluded(rooms[i], is_excluded)
      :ignore(count) => model.floor.set_ignored(count)
      else => {}
    }
  }

  model
}

test "the report agrees with a plain model of the call" (which: Which, steps: List<Step>) {
  (report, model) = (report_after(some_job(which), steps, 1), model_after(some_job(which), steps))
  floor = model.floor
  is_met = [
    floor.rooms.all(room => room.fault is none),
    not model.was_needless,
    floor.controller.excluded.is_empty(),
    floor.controller.ignored <= 1,
    floor.rooms.all(room => 20.5 <= room.temperature.round_to(1) <= 24.0),
    floor.controller.pressure < model.sound.controller.pressure + 40,
  ]
  expect numbers(report) == [1, 2, 3, 4, 5, 6].filter(number => not is_met[number - 1])
  expect report.minutes == floor.minute - at(10, 30)
  expect F64(report.wasted_watt_hours).is_near(F64(model.wasted) / 60.0, 0.5)
}
