# Reviews

The four bugs below have since been fixed, and so has the swipe that changed the vote. The owner has
settled the other questions as built.

## 2027-01-08, at f297349

**What was tried.** The built page, in Chromium, with real clicks and keys at widths from 320 to
1,440: damaged and padded links, double clicks, keys behind dialogs, the slider during a call, the
deadline, a saved report, 25 floors set as jobs and read back, and twelve 4,000 W heaters for six
days. Over 2,700 minutes of random play, the air's balance, each vote, the lowest pressure, the
minimum openings and the discomfort were read off the screen, and no proved rule broke. Through the
rules alone, every fault that the sliders allow was swept in every room, all 72 mysteries were
opened, 1,000 more drawn jobs were played to a pass, and votes were priced on about 1,000 floors.

Two small bugs were found. Neither changes a verdict or loses work.

### Bugs

**1. A sound room with no requests can have the dearest vote, above the one faulty room's.**

- *Input.* Start over, and pause at 8:00. Ignore 2 requests, add a heater to Accounts (2,500 W), and
  skip an hour.
- *Right answer.* README.md says that a sound room with no requests "can show a few tens of
  watt-hours". Accounts should be the dearest: over the next two hours, excluding it saves 129 Wh on
  the page's own meter, and excluding Classroom saves 58 Wh.
- *What it did.* Classroom, which is sound and has 0 requests, costs 178 Wh. Accounts, at 30.5° with
  73 requests, costs 128 Wh. So the prices point to the wrong room, though the ranking is right.
  This is rare, and was milder with one request ignored: at 12:30 in job `bef4e79fbda4f686192c9d18`,
  Legal and Director are sound, have 0 requests, and cost 99 and 97 Wh.

**2. A repair that's dropped at 14:30 is shown as "Work finished".**

- *Input.* Open `/?job=212941adcce8e08d10759fd7`, and let the clock reach 14:01. Choose Boardroom,
  press "Free the damper", and skip an hour.
- *Right answer.* No "Work finished". README.md gives those words to a repair that has had its 30
  minutes, and says that unfinished work is dropped.
- *What it did.* The report says "14:01 Repair: Free the damper in Boardroom (unfinished)" and "A
  fault is left in: Boardroom." Beside it, dimmed but easy to read on a laptop, Boardroom's panel
  says "Work finished" until the report is closed. A trainee could take that as grounds to dispute
  the verdict.

### For the owner to decide

These follow from what README.md says, but could hurt a user.

- **The headline can blame the lowest pressure for a room's waste.** Start over, set 300 Pa at 8:00,
  add a heater to Classroom, and skip four hours. Classroom's requests have raised the fan to 280 Pa,
  which is below the setting. The headline is "The lowest pressure is holding the fan up", and
  Classroom's vote costs 0 Wh. Take the advice and turn it down to 60, and the next hour wastes
  462 Wh in place of 467, with "Classroom is driving the fan". The ticket gives that headline to a
  fan that's resting *on* the setting. Should a fan below it get it too?
- **Turning the setting up on a settled floor shows almost nothing.** Start over, skip an hour, set
  300 Pa, and skip eight more. The fan is at 158 Pa, 148 Wh has been wasted, and the headline is "Every
  room is comfortable". That keeps SPEC.md's rule that only requests raise the pressure. But the guide
  says to turn it up to quiet a complaint, and doing so gives no room more air at the time.
- **A passed report doesn't show that the trainee had seen the answers.** Sign off at once, read the
  faults, and open the link again. The second report has no trace of the first try. That matters if
  reports are marked.
- **One press of Escape discards a report for good,** saved or not, and so does a reload. Getting it
  back means doing the call again.

## 2027-01-08, at d6b6413

The code is the same as in the review above, so its two bugs still stand. This one looked elsewhere.

**What was tried.** The built page, in Chromium with a touch screen emulated, which has larger
letters and buttons than the layout tests see: widths from 320 to 1,400, taps, double taps, swipes,
and dialogs on a phone held sideways. Also Back with and without the browser's cache, held keys,
high contrast, the focus as suspects change places, a processor six times slower, and memory over
45 simulated days. Through the rules alone, 500 jobs of three extreme faults with any settings were
played to a pass, 3,000 random runs of test movements gave no wrong finding, and the headline was
followed for a day with each of 168 heaters and stuck dampers. No real phone, other browser or
screen reader was tried.

Two bugs were found. The first can lose a call.

### Bugs

**1. On some phones, Pause puts "Start over" where "Skip an hour" was, and a tap there abandons the
call.**

- *Input.* On a touch screen 402 pixels wide, open `/?job=212941adcce8e08d10759fd7`. Choose
  Boardroom, and tap "Free the damper". Scroll to the top, tap Pause, and then tap where "Skip an
  hour" was a moment before.
- *Right answer.* The call goes on, an hour later, as it does at 430 pixels. Pausing shouldn't move
  the buttons, least of all put one that discards work in the place of one that's used all the time.
- *What it did.* While the clock runs, "Skip an hour" has a row to itself. Pause moves it to the row
  above, and the whole page jumps up by a row. The tap landed on "Start over", which asks nothing.
  The clock read 8:00, and the call, its log and the job's address were gone. The buttons jump at
  every width from 396 to 411 with a touch screen, and from 374 to 385 with a mouse. Those widths
  are for Liberation Sans, and another font will move them.

**2. With a mild fault, the headline flickers as the pressure hunts.**

- *Input.* Start over, and pause at 8:00. Add a heater to Support, set it to 1,000 W, and run at
  Normal speed.
- *Right answer.* A steady headline. README.md says that it looks back ten minutes "so that it
  doesn't flicker as the pressure hunts".
- *What it did.* At every minute from 8:56 to 9:06, which is twice a second, it swapped between a
  red "Support is driving the fan" and a green "Every room is comfortable", as the pressure hunted
  between 173 and 182 Pa. It changed 19 times from 8:45 to 9:15, and 13 more from 14:34 to 14:58.
  The headline is also marked for screen readers to announce each change. Of the 168 faults, 7
  changed it over 40 times in a day, such as 1,000 W in Kitchen, or Accounts stuck at 50%.

### For the owner to decide

- **An instructor can set a job whose fault hardly shows, and isn't warned.** Job
  `06f27447a616c5f2bf591fb0` is a 500 W heater in Sales. The headline is "Every room is comfortable"
  for all four hours, and a sweep of Sales matches a sound room's. On arrival Sales ranks sixth with
  no requests, and a sound Classroom is first with 30. Signing off fails with "A fault is left in:
  Sales.", and a wrong guess at a repair would fail too. The headline is as quiet for 500 W in
  Reception, Accounts, Boardroom or Kitchen. Should "Set this floor as a job" say so?
- **Holding H down ends a call.** Each repeat of the key skips another hour, so the third repeat
  reaches 14:30 and "Not passed". Should a held key count once?
- **Scrolling on a phone can change the vote.** In the job of bug 1, swipe up from the middle of
  "Requests to ignore". The page scrolls, and the setting goes from 1 to 4. The report lists that as
  the trainee's doing, and fails condition 4 unless they've put it back. Chromium's sliders do this
  by themselves, but on a phone this one spans the panel.
- **The layout is tested only with a mouse.** With a touch screen, the suspects' table is up to
  9 pixels too wide at widths from 360 to 368. It runs into the panel's padding, and can still be
  read.
