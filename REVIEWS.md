# Reviews

## 2027-01-08, at f297349

**What was tried.** The built page, in Chromium, with real clicks and keys at widths from 320 to
1,440: damaged and padded links, double clicks, keys behind dialogs, the slider during a call, the
deadline, a saved report, 25 floors set as jobs and read back, and twelve 4,000 W heaters for six
days. Over 2,700 minutes of random play, the air's balance, each vote, the lowest pressure, the
minimum openings and the discomfort were read off the screen, and no proved rule broke. Through the
rules alone, every fault that the sliders allow was swept in every room, all 72 mysteries were
opened, 1,000 more drawn jobs were played to a pass, and votes were priced on about 1,000 floors.

Two small bugs were found. Neither changes a verdict or loses work.

### Bugs

**1. A sound room with no requests can have the dearest vote, above the one faulty room's.**

- *Input.* Start over, and pause at 8:00. Ignore 2 requests, add a heater to Accounts (2,500 W), and
  skip an hour.
- *Right answer.* README.md says that a sound room with no requests "can show a few tens of
  watt-hours". Accounts should be the dearest: over the next two hours, excluding it saves 129 Wh on
  the page's own meter, and excluding Classroom saves 58 Wh.
- *What it did.* Classroom, which is sound and has 0 requests, costs 178 Wh. Accounts, at 30.5° with
  73 requests, costs 128 Wh. So the prices point to the wrong room, though the ranking is right.
  This is rare, and was milder with one request ignored: at 12:30 in job `bef4e79fbda4f686192c9d18`,
  Legal and Director are sound, have 0 requests, and cost 99 and 97 Wh.

**2. A repair that's dropped at 14:30 is shown as "Work finished".**

- *Input.* Open `/?job=212941adcce8e08d10759fd7`, and let the clock reach 14:01. Choose Boardroom,
  press "Free the damper", and skip an hour.
- *Right answer.* No "Work finished". README.md gives those words to a repair that has had its 30
  minutes, and says that unfinished work is dropped.
- *What it did.* The report says "14:01 Repair: Free the damper in Boardroom (unfinished)" and "A
  fault is left in: Boardroom." Beside it, dimmed but easy to read on a laptop, Boardroom's panel
  says "Work finished" until the report is closed. A trainee could take that as grounds to dispute
  the verdict.

### For the owner to decide

These follow from what README.md says, but could hurt a user.

- **The headline can blame the lowest pressure for a room's waste.** Start over, set 300 Pa at 8:00,
  add a heater to Classroom, and skip four hours. Classroom's requests have raised the fan to 280 Pa,
  which is below the setting. The headline is "The lowest pressure is holding the fan up", and
  Classroom's vote costs 0 Wh. Take the advice and turn it down to 60, and the next hour wastes
  462 Wh in place of 467, with "Classroom is driving the fan". The ticket gives that headline to a
  fan that's resting *on* the setting. Should a fan below it get it too?
- **Turning the setting up on a settled floor shows almost nothing.** Start over, skip an hour, set
  300 Pa, and skip eight more. The fan is at 158 Pa, 148 Wh has been wasted, and the headline is "Every
  room is comfortable". That keeps SPEC.md's rule that only requests raise the pressure. But the guide
  says to turn it up to quiet a complaint, and doing so gives no room more air at the time.
- **A passed report doesn't show that the trainee had seen the answers.** Sign off at once, read the
  faults, and open the link again. The second report has no trace of the first try. That matters if
  reports are marked.
- **One press of Escape discards a report for good,** saved or not, and so does a reload. Getting it
  back means doing the call again.
