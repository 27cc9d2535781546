# The Room Driving the Fan

This web page trains ventilation technicians on a simulated office floor. One fan feeds twelve rooms
through branching ducts, and each room has a damper, which is an adjustable flap. Rooms that can't
get enough air request more pressure, and otherwise the controller trims it. One faulty room can
keep the fan racing for everyone, and your job is to find out which, and why.

## Running it

You need Stet, and Node 22.15 or later. Run these in the project's top folder.

    stet run --watch       # serves the page at http://127.0.0.1:8080
    stet test --scripts    # runs the tests, which need Chromium and take about ten minutes
    stet prove             # proves the claims

Stet's pages are experimental, and this one has only been tried in Chromium, where a touch screen
was emulated. It has no server, and saves nothing between visits.

## Finding the room that drives the fan

1. Open http://127.0.0.1:8080. The fan is at 400 Pa, which is its highest, and the headline says
   "Boardroom is driving the fan".
2. Under "Suspects", Boardroom is first, with 90 requests in half an hour. Click "1. Boardroom" to
   bring up its panel.
3. Press "Sweep", which steps its damper from the minimum to wide open, and wait five seconds. The
   plot is a flat line, and the finding says "The damper is stuck."
4. Press "Repair". The headline says "The fan is easing down", and the pressure begins to fall.
5. Press "Skip an hour" twice. The fan is now below 180 Pa, and the headline says "Every room is
   comfortable".

That was *free play*, where you can click any room, stick its damper, crush its duct or add a
heater, and set how badly. You can also exclude a room from the vote or ignore more requests, and
see who pays. In a *mystery* the page hides one fault, and you guess its room and its cause. In a
*service call* you find up to three hidden faults, repair them, undo any workaround and sign off.
Press `?` for a short guide and the keys.

## What is proved, and what is only tested

The brief's three rules are proved for every input: the air balances, only requests raise the
pressure, and an excluded room keeps its discomfort and its minimum opening. So are the choice of
headline, the order of the suspects and a call's verdict. The physics, the prices and the findings
of the damper tests are only tested.

The sections below give every rule, and list just what's proved. **A rule that isn't listed as
proved is at most tested.** The proofs have two limits.

- They stop short of the screen. It's only tested that each control makes the right change, and that
  the page shows the right words and figures.
- They don't rule out an error that stops the simulation, such as a negative flow. Those are checked
  as it runs, and it's only tested that none happens.

## The floor

A day runs from 8:00 to 18:00, and nights are skipped. A room has one fault at a time. It's cold
below 20.5 °C, warm above 24 and hot above 26, as its temperature is shown, and the page says so in
a word as well as a color. Waste is measured against a *sound floor*, which runs alongside. The
numbers are chosen for teaching, and aren't measured from a real building.

These rules are proved.

- **Air leaving the fan equals the air reaching rooms plus leaks.** They balance exactly in
  milliliters a second, and the three rounded totals agree to within 1 L/s.
- The air is always worked out from the present pressure, dampers and faults. No room gets more than
  the pressure at its branch can push through its own duct and damper.
- **Excluding a room changes only its vote.** It warms and moves its damper like any other room.
- **No damper is ever below its minimum,** or below 15%, even when it's excluded, stuck, under test
  or under repair.
- From 0 to 100 °C, a room's comfort follows its temperature, except within 0.01° of a boundary.
  Cold, comfortable, warm and hot each have a word of their own.
- The sound floor never has a fault, a test or a changed setting, and goes by its own vote and air.

Any air that reaches no room counts as a leak, so wrong physics would still balance. Tests compare
each leak and each room's air with separate formulas. The heat model and the figure for each room's
minimum are only tested, and so are the words and colors on an excluded room's tile, row and panel.

## The vote and the pressure

Each minute a room that's short of air sends one, two or three requests, by how short it is. The
vote is *won* if more requests are counted than are set to be ignored, which is one to begin with.
The "Lowest pressure" slider sets where trimming ends, from 60 to 300 Pa in steps of 10.

A *session* is one run of the floor, until "Start over", a mystery or a job begins another. These
rules are proved for every minute of a session, whatever the trainee does.

- **The pressure rises only when the vote is won.** Then it does rise, up to 400 Pa, and otherwise
  it falls if it's above the lowest pressure. The ducts at the fan are at that same pressure.
- A room asks just when its damper is told to open 95% or more and it gets under 95% of the air that
  it wants. Each room's requests count once, and an excluded room's don't count.
- A trim is 4 Pa, or stops on the lowest pressure, and never passes it.
- Only its slider changes the lowest pressure, and that doesn't move the fan. So a pressure that's
  below the setting stays where it is until a vote raises it.
- Each vote is recorded with its true requests, settings and count, and the sound floor's pressure.

While the fan is below the setting, a vote that isn't won says "The fan is below its lowest
pressure." How much air a thermostat wants, and how many requests a room sends, are only tested.
Generated runs are also compared with a plain model of the vote.

A new session abandons any mystery or call, and resets the clock, the chart and the settings. It has
its own pressure, which doesn't count as a rise: "Start over" goes to 220 Pa, and the others may
begin with the fan driven up. It's proved that the lowest pressure is 60 Pa after "Start over" and
throughout a call, and only tested for a mystery.

## The headline

The fan is *high* when it's 40 Pa or more above the sound floor's. The headline counts a past vote
as won only as things are set now, and without what a room asked before its latest repair. It's
proved to say the first of these that applies.

1. **It names rooms as driving the fan** if one of the last ten votes was won and left the fan high,
   or if the fan is high now and this minute's vote or one of those ten is won. If this minute's
   vote is won, it names just the rooms whose requests count. Otherwise it names at least one room,
   and each has a vote and has asked since its latest repair.
2. **It says why the fan is high,** if it is. "The fan is easing down" means that this minute's vote
   will lower it. "The lowest pressure is holding the fan up" means that the setting is over 60 Pa,
   the fan is on it or below it, and this minute's vote won't move the fan.
3. **It counts every uncomfortable room,** with or without a vote, or says that there's none.

It's also proved that taking a fault away is a repair of that room alone, that changing a fault
isn't one, and that neither rewrites a past vote. So the ranking and the chart keep a repaired
room's past, and a room that's still hot and asking can be named again.

It's only tested, against a diary of votes, that when this minute's vote isn't won the headline
names all the winners of the latest one that was. It's only tested too that solving a mystery is a
repair, and so is a call's finished repair, even a needless one. In a mystery, the advice to turn
the lowest pressure down follows the usual instructions.

The headline can change twice in a few minutes, as when the sound floor's pressure falls and leaves
the fan briefly high. And turning the lowest pressure down may not help when the headline blames it,
since a faulty room may then keep the fan just as high.

## Suspects, damper tests and prices

The table lists the top six suspects, and any other room for as long as it has asked lately, is
excluded or is uncomfortable. Discomfort doesn't change a rank, so a cold room may be last.

These rules are proved, though adding up a room's recent requests and openings is only tested.

- The ranking has every room once, in order of its recent requests and then its damper's opening.
- Every excluded or uncomfortable room is listed. The rows have their true ranks, in order.

A damper test closes a damper, opens it, sweeps it or opens them all, and plots the air that came
through against a sound room's. Starting a test or a repair starts the clock, and only one of them
runs at a time, which is proved for a call. No test boosts the fan.

The brief's "fan energy that each one costs" could mean each suspect or each test, so the page
prices both. A price comes from running the floor ahead with the thing and without it, at the lowest
pressure that's set, so it can be negative. Prices are only tested, against the page's own meter.

- A sound room's vote is priced at just what excluding it would save over two hours or, if it's
  excluded, at what letting it vote would cost.
- A faulty room's price is at least that. Where other faulty rooms would hold the fan up anyway,
  it's priced with those left out. So the prices don't add up to a total, and excluding just one of
  several faulty rooms may save nothing.
- During a call's repair, prices assume that any fault will stay, since otherwise they'd show
  whether it's the right repair.

## Mysteries and jobs

It's proved that a mystery accepts just the room and the cause that it drew. Putting that fault in
that room is only tested.

A *job* is what a service call starts from: up to three faults, the excluded rooms and the number of
requests ignored. It doesn't carry the lowest pressure. "Service call" offers two ways to get one.

- "Draw a job" starts one with two or three of the mystery's faults, one request ignored, and any
  one room excluded.
- "Set this floor as a job" gives a link for a whole class to open. It's unavailable with over three
  faults, or during a mystery or a call. The job is proved to have just the floor's faults, excluded
  rooms and number ignored.

If one character of a link's code is changed, missing or added, the page opens in free play, with a
notice. Whenever a link is opened, its code is checked to be exactly the one that its job would be
given. It's only tested that a code reads back as its job, and that a damaged one is refused.

**Try a job before you set it.** Its fault may be too mild to show, as a 500 W heater in Sales is,
and the page gives no warning. A call still fails if that fault is left.

**A link is no secret from a determined trainee.** Its code is only scrambled, and the page has all
that it takes to read it. A trainee can also sign off at once, read the faults in the report, and
open the link again.

## Service calls

A job's faults and settings are in force from 9:00, and the trainee arrives at 10:30, with the clock
paused. Neither faults nor the lowest pressure can be set. The page never names a hidden fault, so
damper tests plot their readings, and list them for screen readers, but print no finding. Opening
the guide pauses a call's clock until the trainee starts it again, while outside a call the clock
goes on. A held key repeats, so holding H skips hour after hour, and can end the call.

A repair frees a damper, replaces a duct or removes a heater. Meanwhile the room's damper is told
its minimum. Right or wrong, it ends by clearing the room's readings, and the panel says only "Work
finished", whichever room is chosen.

These rules are proved.

- **A call passes just when all six of these hold.** The report lists just the unmet ones, with the
  rooms at issue, the number ignored or the two pressures.
  1. No fault is left.
  2. No repair was needless.
  3. No room is excluded.
  4. At most one request is ignored.
  5. Every room is comfortable.
  6. The pressure is less than the sound floor's plus 40 Pa.
- A call opens with just its job's faults, and nobody passes without having begun the right repair
  for each, in its own room, at least 30 minutes before.
- When a repair's 30 minutes are up, and not before, it takes away a fault of its kind or counts as
  needless. Until then the floor, its history and its readings are the same whichever repair it is.
- Work counts as finished just when the latest test or repair is a repair that has had its 30
  minutes.
- A call can be signed off just when no test or repair is running.
- If it isn't, it ends at 14:30. A repair that finishes just then counts, and unfinished work is
  dropped. Once a call has ended, nothing changes it.
- Each action that takes effect is logged at its own minute, and the report has the log as it stands
  at the end.

The report also gives the job, the minutes taken and the energy since 10:30. It lists each step of
the "Requests to ignore" slider, and marks needless repairs and dropped work, which is unfinished
and never needless. The same job, with the same actions at the same minutes, gives the same report.

**Save the report as text before you close it,** since closing discards it, by Escape too. That
leaves free play on the same floor, paused, with any remaining faults on show. Until then the job is
in the page's address, so a reload begins it again.

The rest is only tested, including a job's 9:00 start and its settings on arrival, the report's
temperatures and energy, and that passing time leaves the log alone. Generated calls are compared
with a plain model and run at three speeds, and 100 drawn jobs are played to a pass. The page's text
is compared at each minute of the three repairs, and searched for the fault's name.

## Small screens, touch and the keyboard

These rules are only tested. Layouts are tried at widths from 320 to 1,600 pixels, and dialogs at
four widths.

- Each suspect's rank, room, requests, temperature, discomfort, "No vote" mark and cost can be read
  without scrolling sideways, and a row wraps only where it wouldn't fit. Controls stay within their
  panel's padding. On a phone the vote's sliders go under their names, and below 360 pixels the
  table's letters are smaller and a test's price goes under its title.
- No button in the top bar moves when the clock pauses, runs, or changes its speed or its time.
- Scrolling never changes a setting. A finger moves a slider only if it sets off more sideways than
  up or down, so a tap on the track does nothing.
- An unavailable control looks so and is announced so, does nothing, and keeps the focus. That goes
  for a test, a wrong guess, a call's repairs, "Sign off", "Set this floor as a job" and the "Lowest
  pressure" slider.
- After "Repair", or once a mystery's debrief or a report closes, the focus is on the heading over
  the room's fault controls, where Enter and Space do nothing. A report that opened over another
  dialog gives the focus back to that.
- A report can open by itself, so a click outside doesn't close it, and the focus starts on its
  verdict.

## The code

- site/src/rules has the simulation and its claims, with no vars or views. Start at floor.stet, then
  session.stet, which adds the history and the sound floor (its `twin`), and then activity.stet,
  which says what the trainee is doing.
- site/src/console.stet has the page's state, and site/src/views draws it.
- site/src/helpers.tests has the steps that the page's tests share.

In the code, a *call* is always a service call, and a mystery's answer is a *guess*. *Work* is a
damper test or a repair. A spec function or a test's plain model may look like a copy of the code
that it checks, and has to stay apart from it.

The page uses Stet's look, icons, data table, zoomable frame, dialogs, tooltips and shortcuts. It
leaves out tabs and resizable panes, since a trainee needs to see the plan, the test and the vote at
once, and toasts, since a finding or a notice should stay until it's been read. "Service call" opens
a dialog and not a menu, since it has reasons and a link to show. A report is lines of text and not
a table, so that it reads the same when it's saved. The charts are plain SVG, as Stet's kit has no
part for them, and the sliders are the browser's own, as Stet's has two thumbs.
