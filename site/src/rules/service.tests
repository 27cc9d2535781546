import ./costs
import ./headline
import ./jobs { stuck_boardroom }

// The minutes since the day began.
pub fn at(hour: Int, minute: Int) -> Int { (hour - 8) * 60 + minute }

pub fn run_until(edit call: ServiceCall, minute: Int) {
  call.run(minute - call.session.floor.minute)
}

fn boardroom_is_faulty(call: ServiceCall) -> Bool {
  call.session.floor.room(:boardroom).fault is not none
}

test "a fault stays for the 30 minutes of its repair, and prices assume that it will" {
  var call = ServiceCall(stuck_boardroom())
  call.act(:repair(:stuck, :boardroom))
  run_until(edit call, at(10, 45))
  expect call.session.floor.controller.pressure == 344
  expect costs.of_vote(call.session.floor, :boardroom) == 1015
  run_until(edit call, at(10, 59))
  expect boardroom_is_faulty(call) and not call.has_just_repaired()
  call.run(1)
  expect not boardroom_is_faulty(call) and call.has_just_repaired() and call.needless.is_empty()
}

test "a needless repair leaves the fault, and the headline counts it as a repair" {
  var call = ServiceCall(stuck_boardroom())
  call.act(:repair(:crushed, :boardroom))
  run_until(edit call, at(11, 0))
  expect boardroom_is_faulty(call) and call.has_just_repaired()
  expect call.needless == [Repair { began: at(10, 30), kind: :crushed, place: :boardroom }]
  expect headline.situation(call.session) == :easing
}

test "during a repair or a test only the settings can be changed" {
  var call = ServiceCall(stuck_boardroom())
  work = each(Action.repair(:heater, :legal), Action.test(:close, :legal))
  call.act(work)
  call.run(4)
  busy = copy call
  call.act(:repair(:stuck, :boardroom))
  call.act(:test(:sweep, :boardroom))
  call.sign_off()
  expect call == busy
  for _ in 0..2 {
    call.act(:exclude(:sales, true))
    call.act(:ignore(3))
  }

  expect call.log.map(entry => (Int(entry.minute), entry.action))
    == [(150, work), (154, :exclude(:sales, true)), (154, :ignore(3))]
}

test "the call ends at 14:30, and a repair counts only if it has finished by then" {
  (start, kind) = (each(0, 1), each(Kind.stuck, Kind.heater))
  var call = ServiceCall(stuck_boardroom())
  run_until(edit call, at(14, start))
  call.act(:repair(kind, :boardroom))
  call.run(60)
  expect call.is_over and call.session.floor.minute == at(14, 30) and not call.is_busy()
  expect boardroom_is_faulty(call) == not (start == 0 and kind == :stuck)
  expect call.needless.size == if start == 0 and kind == :heater { 1 } else { 0 }
}

test "nothing changes a call that's over" (action: Action) {
  var call = ServiceCall(stuck_boardroom())
  call.sign_off()
  ended = copy call
  call.act(action)
  call.run(10)
  expect call == ended
}

test "until its last minute, any repair leaves the same session" (job: Job, place: Place) {
  var calls = Kind.all.map(_ => ServiceCall(job))
  for i, kind in Kind.all { calls[i].act(:repair(kind, place)) }
  for _ in 0..30 {
    expect calls.all(call => call.session == calls[0].session and call.needless.is_empty())
    for edit call in calls { call.run(1) }
  }
}
