import ./rules/jobs { two_faults_one_excluded }
import ./rules/service { ServiceCall, at, run_until }

test "a report words each unmet condition, and each thing that was done" {
  var call = ServiceCall(two_faults_one_excluded())
  for (minute, action) in [
    (at(10, 30), Action.test(:open_all, :reception)),
    (at(10, 32), Action.exclude(:support, false)),
    (at(10, 35), Action.test(:sweep, :support)),
    (at(10, 45), Action.repair(:heater, :support)),
    (at(11, 15), Action.repair(:crushed, :legal)),
    (at(11, 15), Action.ignore(2)),
    (at(13, 5), Action.exclude(:print_room, true)),
    (at(14, 29), Action.repair(:stuck, :boardroom)),
  ] {
    run_until(edit call, minute)
    call.act(action)
  }

  call.run(1)
  (sound, wasted) = (call.session.twin.controller.pressure, Report(call).wasted_watt_hours)
  expect as_text(Report(call)) == """
    Service call report
    Not passed

    Conditions
    Condition 1 is unmet. A fault is left in: Boardroom, Support.
    Condition 2 is unmet. A repair was needless in: Legal, Support.
    Condition 3 is unmet. Excluded from the vote: Print room.
    Condition 4 is unmet. 2 requests are ignored, and at most 1 may be.
    Condition 5 is unmet. Uncomfortable: Boardroom at 25.6° Warm, Support at 27.2° Hot.
    Condition 6 is unmet. The pressure is 400 Pa against the sound floor's {sound} Pa, and has to be less than 40 Pa above it.

    The job
    Code 94f6772a6d2eee6bb51242db
    Boardroom had a damper stuck 25% open.
    Support had a duct crushed by 85%.

    Time and energy
    240 minutes taken, from 10:30 to 14:30.
    {wasted.with_commas()} Wh wasted since 10:30.

    What was done
    10:30 Test: Open all
    10:32 Setting: Let Support vote
    10:35 Test: Sweep in Support
    10:45 Repair: Remove a heater in Support (needless)
    11:15 Repair: Replace the duct in Legal (needless)
    11:15 Setting: Ignore 2 requests
    13:05 Setting: Exclude Print room from the vote
    14:29 Repair: Free the damper in Boardroom (unfinished)

    """
}

test "a report says so when there's nothing to list" {
  expect as_text(Report(ServiceCall(Job {}))) == """
    Service call report
    Passed

    Conditions
    All six are met.

    The job
    Code 4c48840a4c5e7bc0432afb08
    It had no faults.

    Time and energy
    0 minutes taken, from 10:30 to 10:30.
    0 Wh wasted since 10:30.

    What was done
    No test, repair or change of setting.

    """
}
