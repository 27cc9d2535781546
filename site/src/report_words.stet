// How a service call's report is worded. The page and the saved text are both made from this.
import ./rules/exercises { arrival_minute }
import ./rules/job_codes
import ./rules/jobs { Job }
import ./rules/places { Place }
import ./rules/reports { Outcome, Report, Unmet }
import ./rules/service { Action, LogEntry }
import ./words

pub data Section { key title: Text, lines: List<Text> }

pub fn verdict(report: Report) -> Str {
  claim result == if report.unmet.is_empty() { "Passed" } else { "Not passed" }

  if report.is_passed() { "Passed" } else { "Not passed" }
}

pub fn sections(report: Report) -> List<Section> {
  unmet =
    report.unmet.map(it => "Condition {reports.condition_number(it)} is unmet. {shortfall(it)}")
  log = report.log.map(((entry, outcome)) => log_line(entry, outcome))
  [
    Section { title: "Conditions", lines: or_just(unmet, "All six are met.") },
    Section { title: "The job", lines: job_lines(report.job) },
    Section { title: "Time and energy", lines: totals(report) },
    Section {
      title: "What was done",
      lines: or_just(log, "No test, repair or change of setting."),
    },
  ]
}

pub fn as_text(report: Report) -> Text {
  parts = sections(report).map(section => "{section.title}\n{section.lines.join("\n")}\n")
  "Service call report\n{verdict(report)}\n\n{parts.join("\n")}"
}

fn or_just(take lines: List<Text>, otherwise: Str) -> List<Text> {
  if lines.is_empty() { [otherwise] } else { lines }
}

fn titles(places: [Place]) -> Text { places.map(place => place.title).join(", ") }

fn shortfall(unmet: Unmet) -> Text {
  match unmet {
    :faults_left(places) => "A fault is left in: {titles(places)}."
    :needless_repairs(places) => "A repair was needless in: {titles(places)}."
    :excluded(places) => "Excluded from the vote: {titles(places)}."
    :ignoring(count) =>
      "{count} requests are ignored, and at most {reports.most_ignored_to_pass} may be."
    :uncomfortable(rooms) => {
      feelings = rooms.map(room => {
        "{room.place.title} at {words.degrees(room.temperature)}° {words.feeling(room.comfort())}"
      })

      "Uncomfortable: {feelings.join(", ")}."
    }
    :pressure(actual, sound) => "The pressure is {actual} Pa against the sound floor's {sound} Pa, "
      + "and has to be less than {reports.pressure_margin} Pa above it."
  }
}

fn job_lines(job: Job) -> List<Text> {
  faults = Place.all.filter_map(place => {
    job.faults.get(place).map(fault => "{place.title} had {words.fault(fault)}.")
  })

  ["Code {job_codes.write(job)}"] + or_just(faults, "It had no faults.")
}

fn totals(report: Report) -> List<Text> {
  arrival = words.time_of_day(arrival_minute)
  end = words.time_of_day(arrival_minute + report.minutes)
  wasted = report.wasted_watt_hours
  [
    "{report.minutes.with_noun("minute")} taken, from {arrival} to {end}.",
    "{words.energy(wasted.abs())} {if wasted < 0 { "saved" } else { "wasted" }} since {arrival}.",
  ]
}

fn log_line(entry: LogEntry, outcome: Outcome) -> Text {
  remark = match outcome {
    :done => ""
    :needless => " (needless)"
    :unfinished => " (unfinished)"
  }

  "{words.time_of_day(entry.minute)} {deed(entry.action)}{remark}"
}

fn deed(action: Action) -> Text {
  match action {
    :test(:open_all, _) => "Test: Open all"
    :test(test, place) => "Test: {test.title} in {place.title}"
    :repair(kind, place) => "Repair: {words.repair(kind)} in {place.title}"
    :exclude(place, true) => "Setting: Exclude {place.title} from the vote"
    :exclude(place, false) => "Setting: Let {place.title} vote"
    :ignore(count) => "Setting: Ignore {count.with_noun("request")}"
  }
}
