// Buttons that take the report or the dump off the page.
import browser
import icons { Icon }
import widgets/toasts
import ./hex
import ./report
import ./session

pub view ReportButtons() {
  <button class="small ghost" on.click={await copy_text(report_text(), "The report is copied.")}>
    <Icon name={icons.clipboard_copy}/>
    "Copy report"
  </button>
  <button
    class="small ghost"
    on.click={Files.download(File([report_text()], "freezer-report.txt"))}
  >
    <Icon name={icons.download}/>
    "Save report"
  </button>
}

pub view CopyHexButton() {
  live notice = if session.is_altered {
    "The hex is copied. The damage that you added was left out."
  } else {
    "The hex is copied."
  }

  <button class="small ghost" on.click={await copy_text(hex.format(session.opened_bytes), @notice)}>
    <Icon name={icons.clipboard_copy}/>
    "Copy hex"
  </button>
}

fn report_text() -> Text {
  origin = report.Origin { title: session.title, is_altered: session.is_altered }
  report.text(origin, session.dump, session.timeline, session.assessment)
}

fn copy_text(text: Str, notice: Str) {
  if await Clipboard.write(text) {
    toasts.show(notice, kind: :success)
  } else {
    toasts.show("This browser wouldn’t copy it.", kind: :error)
  }
}
