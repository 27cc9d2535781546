# The Room Driving the Fan

A ventilation trainer in a web page. One fan feeds twelve rooms through branching ducts. Rooms that
can't get enough air request more pressure, and otherwise the controller trims it. One faulty room
can keep the fan racing for everyone, and your job is to find out which, and why.

It's written in Stet, whose pages are experimental, and it has only been tried in Chromium.

    stet run --watch    # serves it at http://127.0.0.1:8080, with Node 22.15 or later
    stet test           # runs the tests
    stet prove          # proves the claims

## Using it

The page opens on a stuck damper in the boardroom. Click any room to choose it.

- **Break it.** Stick its damper, crush its duct or add a heater, and set how badly.
- **Read the suspects.** They're ranked by their requests, with the fan energy that each one's vote
  will cost over the next two hours.
- **Test its damper.** Close it, open it, sweep it, or open them all. Each movement shows its price
  in fan energy first, and plots the air that came through against a sound room's.
- **Work around it.** Exclude the room from the vote, or ignore more requests, and see who pays.
- **Try a mystery.** The page hides a fault, and you name its room and its cause.

Press `?` for a short guide and the keys. Nothing is saved between visits.

## The rules that it keeps

**Air leaving the fan equals the air reaching rooms plus leaks, within rounding.**
It's proved that they balance exactly in milliliters a second, and that the three rounded totals
agree to within 1 L/s. A leak is booked as whatever the ducts leave at a joint. That each leak and
each room's air are what their pressures would really push is only tested, on generated settings.

**Pressure rises only when the count of requests exceeds the number set to be ignored.**
This is proved for every minute of a session, whatever the trainee does in it. It's also proved that
the controller does then raise the pressure and otherwise lowers it, within the fan's limits, and
that excluded rooms alone can never raise it. Starting over or starting a mystery begins a new
session, at its own pressure.

**A room excluded from the vote still shows its discomfort and keeps its minimum damper opening.**
It's proved that no damper is ever below its minimum, even when it's excluded, stuck or under test.
It's proved that excluding a room changes only the controller, and that every room warms and moves
its damper by the same rule, with or without a vote. That the page shows the discomfort is tested.

It's also proved that the ranking has every room once, in order of its score, and that a mystery
accepts just the right room and cause.

These are only tested: adding up a room's score, naming the room that drives the fan, the heat
model, the energy costs, what the test movements find, and all that the page draws. The proofs are
about calls that return, so it's also only tested that the simulation never panics.

## What I decided where the brief is silent

- "The fan energy that each one costs" could mean each suspect or each movement, so it shows both.
  A cost comes from running the floor ahead with the thing and without it, so it can be negative.
  A vote is priced with any other starved room left out, so the costs don't add up to a total.
- A room sends one, two or three requests a minute, by how short of air it is. One request is
  ignored to begin with.
- The minimum opening is a mechanical stop, so a damper can't stick below it.
- No test movement boosts the fan, since that would break the second rule.
- A room has one fault at a time, and one test runs at a time. Starting a test starts the clock.
- A day runs from 8:00 to 18:00, and nights are skipped. The numbers are chosen for teaching, and
  aren't measured from a real building.

## The code

site/src/rules has the simulation and its claims, with no vars or views. Start at floor.stet.
site/src/console.stet has the page's state, and site/src/views draws it.

It uses Stet's look, icons, data table, zoomable frame, dialogs, tooltips and shortcuts. It leaves
out tabs and resizable panes, since a trainee needs to see the plan, the test and the vote at once,
and toasts, since a finding should stay beside its plot. The charts are plain SVG, as Stet's kit has
no part for them.
