# The Room Driving the Fan

A ventilation trainer in a web page. One fan feeds twelve rooms through branching ducts. Rooms that
can't get enough air request more pressure, and otherwise the controller trims it. One faulty room
can keep the fan racing for everyone, and your job is to find out which, and why.

It's written in Stet, whose pages are experimental, and it has only been tried in Chromium, where a
touch screen was emulated.

    stet run --watch    # serves it at http://127.0.0.1:8080, with Node 22.15 or later
    stet test           # runs the tests, and with --scripts checks the colors too
    stet prove          # proves the claims

## Using it

The page opens on a stuck damper in the boardroom. Click any room to choose it.

- **Break it.** Stick its damper, crush its duct or add a heater, and set how badly.
- **Read the suspects.** They're ranked by their requests, with the fan energy that each one's vote
  will cost over the next two hours.
- **Test its damper.** Close it, open it, sweep it, or open them all. Each movement shows its price
  in fan energy first, and plots the air that came through against a sound room's.
- **Work around it.** Exclude the room from the vote, or ignore more requests, and see who pays.
- **Turn up the lowest pressure,** and watch the fan waste energy with no room to blame.
- **Try a mystery.** The page hides a fault, and you name its room and its cause.
- **Take a service call.** Find up to three hidden faults, repair them, undo any workaround, and
  sign off.

Press `?` for a short guide and the keys. A held key repeats, so holding H skips hour after hour, and
can end a call. Nothing is saved between visits.

## The lowest pressure

The "Lowest pressure" slider sets where trimming ends, from 60 to 300 Pa in steps of 10. A trim that
would pass it stops on it. Prices take it into account, and the sound floor keeps 60 Pa, so what the
setting costs shows as waste. Where the headline would say that the fan is easing down, but the
setting leaves nothing to trim, it says "The lowest pressure is holding the fan up".

**Turning it up never raises the pressure,** since only requests may do that. A pressure that's
already below the setting isn't trimmed, so it stays where it is until a vote raises it.

Start over, a mystery or a job puts it back to 60 Pa. A job doesn't carry it, and during a call it's
unavailable.

## Service calls

A *job* is up to three faults, the excluded rooms and the number of requests ignored. Under "Service
call", "Draw a job" starts one with two or three of the mystery's faults and one excluded room. "Set
this floor as a job" gives a link to the floor's present faults and settings, for a whole class to
open. It's unavailable with over three faults, or during a mystery or a call.

**Try a job before you set it.** Its fault may be too mild to show, as a 500 W heater in Sales is,
and the page gives no warning. A call still fails if that fault is left.

**A link's code is no secret from a determined trainee.** It doesn't spell out its faults, but it's
only scrambled, and the page has all that it takes to read it. A trainee can also sign off at once,
read the faults in the report, and open the link again. If one character of a code is changed or
missing, the ordinary page opens, with a notice.

- **Arriving.** A job is a new day, with its faults and settings in force from 9:00. The trainee
  arrives at 10:30, paused. Faults are hidden and can't be set. Tests plot their readings, and list
  them for screen readers, but print no finding. Reloading begins the job again, and Start over, a
  mystery or another job abandons it.
- **Repairs.** Freeing a damper, replacing a duct or removing a heater takes 30 minutes, and one
  repair or test runs at a time. Meanwhile the room's damper is told its minimum, and prices assume
  that any fault will stay. Then the room's fault goes if it's of that kind, and otherwise the repair
  was needless. Either way the page says only "Work finished", and the room's readings are cleared.
- **Opening the guide** during a call pauses the clock, until the trainee starts it again.
- **Signing off** is unavailable during a repair or a test. At 14:30 the call ends by itself. A
  repair that finishes just then counts, and unfinished work is dropped.
- **The report** gives the verdict, the unmet conditions, the job, the minutes, the energy since
  10:30 and all that the trainee did, and can be saved as text. Closing it discards it, by Escape
  too, so save it first. That leaves the ordinary page on that floor, paused, with any remaining
  faults on show.

A call passes just when all six of these hold.

1. No fault is left.
2. No repair was needless.
3. No room is excluded.
4. At most one request is ignored.
5. Every room is comfortable.
6. The pressure is less than the sound floor's plus 40 Pa.

## The rules that it keeps

The proofs cover the simulation, and stop short of the screen. So for every rule here, it's only
tested that each control makes the right change, and that the page shows the right words and figures.
A *session* is one run of the floor, until Start over, a mystery or a job begins another.

**Air leaving the fan equals the air reaching rooms plus leaks, within rounding.**

- *Proved.* They balance exactly in milliliters a second, and the three rounded totals agree to
  within 1 L/s. The air is always worked out from the present pressure, dampers and faults. No room
  gets more than the pressure at its branch can push through its own duct and damper.
- *Only tested.* That the physics is right. Any air that reaches no room counts as a leak, so wrong
  physics would still balance. Each leak and each room's air is compared with separate formulas.

**Pressure rises only when the count of requests exceeds the number set to be ignored.**

- *Proved.* This holds for every minute of a session, whatever the trainee does. A room asks just
  when its damper is told to open 95% or more, and it gets under 95% of the air that it wants. Each
  room's requests count once, and an excluded room's don't count. When the count is over, the pressure
  does rise, up to 400 Pa. Otherwise it falls, if it's above the lowest pressure. The ducts at the fan
  are at that same pressure. Each vote is recorded with its true requests, settings and count.
- *Only tested.* How much air a thermostat wants, and whether a room sends one, two or three
  requests. Generated sessions are also compared with a plain model of the vote.
- *Not covered.* Starting over, a mystery or a job begins a new session, at its own pressure.

**The controller never trims the pressure to less than the setting.**

- *Proved.* A trim is 4 Pa, or stops on the "Lowest pressure" setting, and never passes it. Moving
  the setting doesn't move the pressure, and nothing else in a session changes the setting. It's
  60 Pa after Start over, throughout a call and on the sound floor. The headline says that the fan is
  easing only if this minute's vote will lower it. It blames the setting only if that's over 60 Pa,
  the fan is on it or below it, and this minute's vote won't move the fan.
- *Only tested.* That prices go by the setting, and that a mystery begins at 60 Pa. Figures at 60 Pa
  and jobs' codes still pass the tests that were written before there was a setting.
- *Not covered.* That turning the setting down will help when the headline blames it. A faulty room
  may then keep the fan just as high.

**A room excluded from the vote still shows its discomfort and keeps its minimum damper opening.**

- *Proved.* No damper is ever below its minimum, or below 15%, even when it's excluded, stuck,
  under test or under repair. Excluding a room changes only that room's vote, and every room warms
  and moves its damper by the same rule, with or without one. From 0 to 100 °C, a room's comfort
  follows its temperature, except within 0.01° of a boundary. Cold, comfortable, warm and hot each
  have a word of their own. An excluded room is always among the listed suspects, and is never named
  as driving the fan. Unless the headline is about the fan, it counts every uncomfortable room.
- *Only tested.* The figure for each room's minimum, and the words and colors for discomfort. Tests
  exclude all twelve rooms, some cold, some warm and some hot, and read each one's tile, row and
  panel at a laptop's width and a phone's. site/test/colors.mjs checks the painted colors in those
  places, for one room of each kind.

**Once a won vote leaves the fan 40 Pa or more above the sound floor's, the headline names rooms as
driving the fan for as long as that vote is among the last ten.**

- *Proved.* It names at least one room then, even if the gap has dipped below 40 Pa, provided that
  the vote is still won as things are set now, and without what a room asked before its repair. At
  all other times the headline is about the fan just while the gap is 40 Pa or more. Each vote is
  recorded with the sound floor's true pressure.
- *Not covered.* That the headline never changes twice in a few minutes. The gap can touch 40 Pa
  without a won vote's having left it there, as when the sound floor's pressure falls.

**A room is named as driving the fan only for requests that it made since it was last repaired.**

- *Proved.* A named room is asking in this minute's vote, or has asked since its latest repair.
  Taking a fault away counts as a repair of that room alone, and changing a fault doesn't. Neither
  rewrites a past vote.
- *Only tested.* That a service call's finished repair counts too, even if it was needless. Which
  recent vote the headline goes by, and that it names all the rooms that won it. Generated sessions
  are compared with a diary of votes, from which each repair erases its room.

**A sound room's vote is priced at just the difference that it makes to the fan's energy.**

- *Only tested.* That's what excluding it would save over two hours or, if it's excluded, what
  letting it vote would cost. On generated floors, each price is compared with the meter's reading.
- *Not covered.* A repair that's under way. Prices assume that any fault will stay, since otherwise
  they'd show whether it's the right repair.

**Every uncomfortable room is among the listed suspects.**

- *Proved.* A room that's cold, warm or hot is in the list. Each row has its true rank, and the rows
  are in the ranking's order.
- *Only tested.* That a quiet room outside the top six leaves the list once it's comfortable.

**A call passes just when all six conditions hold.**

- *Proved.* The verdict is "Passed" just then. The report lists just the unmet conditions, with the
  rooms at issue, the number ignored or the two pressures. Nobody passes without having begun the
  right repair for each of the job's faults, in its own room, at least 30 minutes before. When a
  repair's 30 minutes are up, and not before, it takes away a fault of its kind or counts as
  needless. Work counts as finished just when the latest test or repair is a repair that has had its
  30 minutes. One repair or test runs at a time, and a call can be signed off just when none does. A
  call that isn't signed off ends at 14:30. Once it has ended, no work goes on and nothing changes it.
- *Only tested.* The report's temperatures and energy, and which work it marks as needless or
  unfinished. That a repair holds a damper as the Close test does, and that a job is in force from
  9:00. Generated calls are compared with a plain model, and 100 drawn jobs are played to a pass.

**During a call the page never names a hidden fault, and while a repair runs, nothing shows whether
it's the right one.**

- *Proved.* Until a repair's time is up, the floor, its history and its test readings are the same
  whichever of the three repairs was chosen.
- *Only tested.* That the page is the same too, and never names a hidden fault. For each kind of
  fault, a test compares the page's text at each minute of the three repairs, and looks for the
  fault's name. Another clicks at random.

**The same job, with the same actions at the same minutes, gives the same report.**

- *Proved.* Each action that takes effect is added to the call's log at its own minute, and the
  report has the log as it stands at the end. A job that's set from a floor has just that floor's
  faults, excluded rooms and number ignored. A call opens with just its job's faults.
- *Checked whenever a link is opened.* Its code is refused unless it's exactly the one that its job
  would be given.
- *Only tested.* The rule itself. A call uses no clock and no random numbers, and generated calls
  give one report whether time passes 1, 5 or 60 minutes at a step. That a call opens with its job's
  excluded rooms and number ignored, and that passing time leaves the log alone. That a code reads
  back as its job, and is refused with any one character changed, missing or added.

These are proved too.

- The ranking has every room once, in order of its recent requests and then its damper's opening.
- When this minute's vote counts more requests than it ignores, the headline doesn't say that the fan
  is easing. If it names rooms as driving the fan then, they're just the rooms whose requests count.
- The sound floor that waste is measured against never has a fault, a test or a changed setting, and
  goes by its own vote and its own air.
- A mystery accepts just the room and the cause that it drew.

These are only tested too: adding up a room's recent requests and openings, putting a mystery's
fault in its room, the heat model, the energy costs and what the test movements find.

The proofs don't rule out an error that stops the simulation, such as a number out of range or a
negative flow. Those are checked as it runs, and it's only tested that none happens.

## Decisions where the brief is silent

- "The fan energy that each one costs" could mean each suspect or each movement, so it shows both.
  A cost comes from running the floor ahead with the thing and without it, so it can be negative.
- A faulty room's price is at least what excluding it would save. Where other faulty rooms would hold
  the fan up anyway, it's priced with those left out. So the prices don't add up to a total, and
  excluding just one of several faulty rooms may save nothing.
- A new session begins at its own pressure, which isn't a rise. "Start over" goes to 220 Pa, even
  from 160 Pa, and a mystery or a job may begin with the fan already driven up. Each resets the clock
  and chart.
- While the pressure is below the lowest that's set, a vote that doesn't raise it says "The fan is
  below its lowest pressure.", and the headline treats the fan as resting on the setting. In a
  mystery, the advice to turn the setting down follows the usual instructions.
- The headline names the winners of this minute's vote, or else of the latest won vote among the
  last ten. A past vote counts as won only as things are set now. The headline counts nothing that a
  room asked before its latest repair, either to decide whether a vote was won or to name rooms.
  Solving a mystery is a repair, and so is a service call's finished work, even if it was needless.
  Changing a fault's kind or severity isn't. Later requests count like any room's, so a repaired room
  that's still hot can be named. The ranking, the chart and the recorded votes keep the room's whole
  past.
- The table lists the top six suspects, and any other room that has asked lately, is excluded or is
  uncomfortable. Discomfort doesn't change a rank, so a room that's stuck open and cold may be last.
- A room sends one, two or three requests a minute, by how short of air it is. One request is
  ignored to begin with.
- The minimum opening is a mechanical stop, so a damper can't stick below it.
- A room is cold below 20.5 °C, warm above 24 and hot above 26, as its temperature is shown. Its
  tile says so in a word as well as a color, on a phone too.
- From 320 pixels up, each suspect's rank, room, requests, temperature, discomfort, "No vote" mark
  and cost can be read without scrolling sideways, and the room's controls stay within their panel's
  padding. A row wraps only where it wouldn't fit. Below 360 pixels the table's letters are smaller,
  and a test's price goes under its title. That's tested at widths from 320 to 1,600, with a call's
  repairs and deadline and the vote's sliders too. On a phone each of those sliders goes under its
  name. A job's link, the guide and the report are tested at four widths.
- Pausing or running moves no button in the top bar, and nor does the speed or the time on the clock.
  That's tested at widths from 320 to 1,600, with a mouse and with an emulated touch screen.
- Scrolling never changes a setting, which is tested with generated gestures on the sliders. A finger
  moves a slider only if it sets off more sideways than up or down, so a tap on the track does
  nothing.
- A test's button keeps the focus during and after its test, and so does a wrong call's. Both look
  unavailable and are announced so, and pressing them does nothing. After Repair, or once a debrief
  closes, the focus is on the heading over the room's fault controls, where Enter and Space do
  nothing. A test presses every button with words on it, and checks that something has the focus.
- A call's repair buttons and Sign off keep the focus in the same way while they're unavailable, and
  so do "Set this floor as a job" and the "Lowest pressure" slider. A report can open by itself, so a
  click outside doesn't close it, and the focus starts on its verdict. Once it closes, the focus is
  on that same heading in the room's panel, or back in any dialog that the report had opened over.
- A drawn job ignores one request, and its excluded room may be any of the twelve.
- A call's job is in the page's address until its report closes, so a reload with the report open
  also begins the job again. Outside a call, the clock goes on behind the guide.
- "Work finished" stays in the room's panel, whichever room is chosen, until the next test or repair.
  A repair that's dropped at 14:30 doesn't get those words.
- Work that's dropped at 14:30 is in the report, marked unfinished, and such a repair is never
  needless. Each step of the "Requests to ignore" slider is a change of setting.
- No test movement boosts the fan, since that would break the second rule.
- A room has one fault at a time, and one test runs at a time. Starting a test starts the clock.
- A day runs from 8:00 to 18:00, and nights are skipped. The numbers are chosen for teaching, and
  aren't measured from a real building.

## The code

site/src/rules has the simulation and its claims, with no vars or views. Start at floor.stet, and for
service calls at service.stet. site/src/console.stet has the page's state, and site/src/views draws it.

It uses Stet's look, icons, data table, zoomable frame, dialogs, tooltips and shortcuts. It leaves
out tabs and resizable panes, since a trainee needs to see the plan, the test and the vote at once,
and toasts, since a finding should stay beside its plot, and a notice until it's been read. "Service
call" opens a dialog and not a menu, since it has reasons and a link to show. A report is lines of
text and not a table, so that it reads the same when it's saved. The charts are plain SVG, as Stet's
kit has no part for them, and the sliders are the browser's own, as Stet's has two thumbs.
