// What's going on, in a sentence and three figures.
import ../console
import ../rules/costs
import ../rules/headline { Situation }
import ../words

// A line has room for about this many letters at the headline's usual size, which is enough to name
// any one room. summary.css gives a longer headline smaller letters.
const letters_a_line = 30

fn wording(situation: Situation) -> Text {
  match situation {
    :driven_by(places) => "{words.subject(places)} driving the fan"
    :easing => "The fan is easing down"
    :held_up => "The lowest pressure is holding the fan up"
    :uncomfortable(places) => "{words.subject(places)} uncomfortable"
    :settled => "Every room is comfortable"
  }
}

fn advice(situation: Situation) -> Str {
  match situation {
    :driven_by(_) => "The whole floor pays for those requests. Test a damper to see why, or exclude the room from the vote."
    :easing =>
      "Too few requests are being counted, so the controller trims the pressure each minute."
    :held_up => "Turn the lowest pressure down, so that the controller can go on trimming."
    :uncomfortable(places) if places.any(place => console.floor.is_excluded(place)) =>
      "Taking a room's vote away saves fan energy, but it doesn't repair the room."
    :uncomfortable(_) => "The pressure isn't unusually high, so the fan alone wouldn't tell you."
    :settled if console.activity is :service_call(_) =>
      "Check your work and the vote's settings before you sign off."
    :settled => "Choose a room and break it, and watch what the fan does."
  }
}

table tone(situation: Situation) -> Literal {
  :driven_by(_)     => "alarming"
  :easing           => "easing"
  :held_up          => "worrying"
  :uncomfortable(_) => "worrying"
  :settled          => "calm"
}

pub view Headline() {
  live situation = headline.situation(console.session)

  <hgroup class="headline {tone(@situation)}">
    text = wording(@situation)
    <h2 aria-live="polite" class.long={text.size > letters_a_line}>{text}</h2>
    if console.activity is :mystery(_, _) {
      <p>
        "One room has a hidden fault. Choose a suspect, test its damper, and name the cause."
        if @situation == :held_up { " {advice(@situation)}" }
      </p>
    } else {
      <p>{advice(@situation)}</p>
    }
  </hgroup>
}

pub view Figures() {
  live balance = console.floor.air.flow.balance()
  live wasted = costs.watt_hours(console.session.wasted_watt_minutes)

  <dl class="figures">
    <div>
      <dt>"Fan power"</dt>
      <dd>"{console.floor.air.fan_watts().with_commas()} W"</dd>
      <dd>"sound floor {console.session.twin.air.fan_watts().with_commas()} W"</dd>
    </div>
    <div>
      <dt>
        if @wasted < 0 { "Saved so far" } else { "Wasted so far" }
      </dt>
      <dd>{words.energy(@wasted.abs())}</dd>
      <dd>"against a sound floor"</dd>
    </div>
    <div>
      <dt>"Air from the fan"</dt>
      <dd>"{@balance.fan.with_commas()} L/s"</dd>
      <dd>"rooms {@balance.rooms.with_commas()} + leaks {@balance.leaks}"</dd>
    </div>
  </dl>
}
