// The report that ends a service call.
import browser
import icons { Icon }
import widgets/dialog
import ../console
import ../report_words
import ../rules/job_codes
import ../rules/reports { Report }
import ./fault_heading

// The call's own buttons go with it, so the report can't give the focus back to one of them.
fn close() {
  console.close_report()
  fault_heading.focus()
}

fn save(report: Report) {
  name = "service-call-{job_codes.write(report.job)}.txt"
  Files.download(File([report_words.as_text(report)], name))
}

// At 14:30 this opens by itself, and once it's closed it's gone. So a click or a key that was meant
// for the page mustn't close it: it ignores a click outside, and the focus starts on its heading.
pub view ReportDialog(report: Report) {
  <dialog.AlertDialog aria-label="Service call report" on.close={close()}>
    <div class="stack report">
      <h2 class.passed={report.is_passed()} tabindex="-1" autofocus>
        {report_words.verdict(report)}
      </h2>
      for section in report_words.sections(report) {
        <section>
          <h3>{section.title}</h3>
          <ul>
            for i, line in section.lines key i { <li>{line}</li> }
          </ul>
        </section>
      }
      <div class="row">
        <button class="end" on.click={close()}>"Back to the floor"</button>
        <button class="primary" on.click={save(report)}>
          <Icon name={icons.download}/>"Save report"
        </button>
      </div>
    </div>
  </dialog.AlertDialog>
}
