// The two ways to get a job: draw one for yourself, or make a link to one for a class.
import icons { Icon }
import widgets/dialog
import ../console
import ../rules/controller { least_pressure }
import ../rules/jobs { Job, most_faults }

pub view JobDialog(on.close) {
  fn draw() {
    console.draw_job()
    on.close()
  }

  <dialog.Dialog aria-label="Service calls" on.close={on.close()}>
    <div class="stack">
      <div class="row">
        <h2>"Service calls"</h2>
        <button class="end" on.click={on.close()}>"Back to the floor"</button>
      </div>
      <div class="part">
        <button class="primary" on.click={draw()}><Icon name={icons.dices}/>"Draw a job"</button>
        <p>
          "Starts a new day with two or three hidden faults, and a room that someone has excluded."
          if console.activity is :service_call(_) { " This abandons the call that you're on." }
        </p>
      </div>
      <SetJob/>
    </div>
  </dialog.Dialog>
}

// A floor whose faults are hidden makes no job, since that job's report would give them away.
view SetJob() {
  var link: Text? = none
  live job = if console.hides_faults { none } else { Job.of_floor(console.floor) }

  fn make_link() {
    if @job is some(job) { @link = console.link_to(job) }
  }

  <div class="part">
    <button aria-disabled={@job is none} aria-describedby="job-note" on.click={make_link()}>
      <Icon name={icons.link}/>"Set this floor as a job"
    </button>
    <p id="job-note">
      match console.activity {
        :mystery(_, _) => "This is unavailable during a mystery, since its fault is hidden."
        :service_call(_) => "This is unavailable during a call, since its faults are hidden."
        :free_play(_) => if @job is none {
          "This is unavailable, since the floor has more than {most_faults} faults."
        } else {
          "Gives a link to this floor's faults and settings. Everyone who opens it gets the same "
          "job. A job doesn't carry the lowest pressure, which is {least_pressure} Pa in every "
          "call."
        }
      }
    </p>
    if @link is some(link) { <JobLink link={link}/> }
  </div>
}

view JobLink(link: Str) {
  var notice = ""

  action copy_link() {
    skip if running

    is_copied = await Clipboard.write(link)
    @notice = if is_copied { "Copied." } else { "Couldn't copy it. Select the link instead." }
  }

  <label>"The job's link" <textarea readonly autofocus value={link}></textarea></label>
  <div class="row">
    <button on.click={copy_link()}><Icon name={icons.clipboard}/>"Copy link"</button>
    <p role="status">{@notice}</p>
  </div>
}
