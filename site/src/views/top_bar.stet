// The title, the controls for the clock, and the ways to begin again.
import icons { Icon }
import ../console { Speed }
import ../words

pub view TopBar(on.help, on.service_call) {
  <header>
    <h1><Icon name={icons.fan}/>"The Room Driving the Fan"</h1>
    <ClockControls/>
    <div class="row starts">
      <button data-tip="Start a new day with no faults." on.click={console.start_over()}>
        <Icon name={icons.rotate_ccw}/>"Start over"
      </button>
      <button
        class="primary"
        data-tip="Start a new day with a hidden fault for you to name."
        on.click={console.start_mystery()}
      >
        <Icon name={icons.search}/>"Mystery fault"
      </button>
      <button data-tip="Take a whole job, or set one for a class." on.click={on.service_call()}>
        <Icon name={icons.wrench}/>"Service call"
      </button>
      <button class="icon" aria-label="How it works" data-tip="How it works" on.click={on.help()}>
        <Icon name={icons.info}/>
      </button>
    </div>
  </header>
}

view ClockControls() {
  <div class="row">
    <p class="clock" role="timer">
      <small>"{words.day(console.floor.minute)} "</small>
      {words.time_of_day(console.floor.minute)}
    </p>
    <button class="pause" on.click={console.toggle_running()}>
      if console.is_running {
        <Icon name={icons.pause}/>"Pause"
      } else {
        <Icon name={icons.play}/>"Run"
      }
    </button>
    <div class="segmented" role="group" aria-label="Speed">
      for speed in Speed.all {
        <button aria-pressed={console.speed == speed} on.click={console.set_speed(speed)}>
          {speed.title}
        </button>
      }
    </div>
    <button on.click={console.skip_hour()}><Icon name={icons.fast_forward}/>"Skip an hour"</button>
  </div>
}
