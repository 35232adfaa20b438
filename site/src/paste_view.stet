// The ways to bring a dump in: the dialog, a paste anywhere on the page, and a file.
import browser
import icons { Icon }
import uploads
import extra/code_view { CodeField, Mark }
import widgets/dialog
import ./hex
import ./intake { Refusal }
import ./log { Log }
import ./session

// This is far more than the largest dump takes in any spelling.
const largest_file = 1_000_000

var is_open = false
var draft = ""
var refusal: Refusal? = none

pub fn open_dialog() { @is_open = true }

// A paste doesn't leave a dialog, so each one has to call this itself.
pub fn take_paste(event: TextEvent) {
  // A spreadsheet copies a picture of its cells along with their text, and the drop zone would take
  // the picture.
  event.stop_propagation()
  if event.files.first_where(it => not Files.content_type(it).starts_with("image/")) is some(file) {
    take_file(file)
  } else if is_for_text_field(event) or event.text.is_blank() {
    return
  } else {
    offer_text("Pasted dump", event.text)
  }

  // The browser would paste it too, into the dialog's field if a refusal has given that the focus.
  event.prevent_default()
}

// `in_text_field` is also true of a select, which does nothing with a paste.
fn is_for_text_field(event: TextEvent) -> Bool {
  event.in_text_field and browser.event_of(event.handle)?.target?.as<HTMLSelectElement>() is none
}

pub action take_file(file: File) {
  restart if running

  if Files.size(file) > largest_file { return refuse(:too_large) }
  bytes = await Files.read_bytes(file) else return refuse(:unreadable_file)
  if intake.text_in(bytes) is some(text) { return offer_text(Files.name(file), text) }
  dump = intake.from_bytes(bytes) catch problem { return refuse(problem) }
  @draft = hex.format(bytes)
  offer(Files.name(file), dump)
}

fn offer_text(name: Str, text: Str) {
  // The field has to agree with a mistake about which line it's in.
  @draft = hex.with_line_feeds(text)
  offer(name, intake.from_text(text) catch problem { return refuse(problem) })
}

// A stray paste or file mustn't replace the dump that's open, so one with no record in it only gets
// as far as the dialog.
fn offer(name: Str, dump: Log) {
  if dump.records().is_empty() { refuse(:no_records) } else { accept(name, dump) }
}

fn read_draft() {
  accept("Pasted dump", intake.from_text(@draft) catch problem { return refuse(problem) })
}

fn accept(name: Str, dump: Log) {
  session.open_own(name, dump)
  (@is_open, @draft, @refusal) = (false, "", none)
}

fn refuse(reason: Refusal) { (@is_open, @refusal) = (true, reason) }

// A dump has hundreds of lines, so this takes the person to the one that's wrong.
task show_mistake {
  restart on @refusal

  some(:bad_text(problem)) = @refusal else return
  lines = @draft.lines()
  above = lines[..problem.line - 1].map(line => "{line}\n").join("")
  Window.focus("hex")
  Window.place_caret("hex", above + lines[problem.line - 1][..problem.end])
  _ = await Window.next_frame()

  // The field only draws the lines that are in view, so there's no marked word to scroll to yet.
  box = browser.document.query_selector(".paste :has(> .code-layers)") else return
  depth = F64(box.scroll_height) * F64(problem.line) / F64(lines.size + 1)
  box.scroll_top = depth - F64(box.client_height) / 2.0
}

pub view PasteDialog() {
  live marks: List<Mark> = if @refusal is some(:bad_text(problem)) {
    [Mark { line: problem.line, start: problem.start, end: problem.end }]
  } else {
    []
  }

  if @is_open {
    <dialog.Dialog
      class="paste"
      aria-labelledby="paste-title"
      on.close={@is_open = false}
      on.paste={take_paste(event)}
    >
      <form on.submit={read_draft()}>
        <h2 id="paste-title">"Paste a dump"</h2>
        <p class="muted">
          "Plain hex will do, and so will the output of xxd or hexdump -C. It stays in this browser."
        </p>
        <CodeField
          id="hex"
          aria-label="Hex dump"
          placeholder="0000: A3 A2 38 56 08 FF 2E 43"
          autofocus
          value={edit @draft}
          marks={@marks}
          on.input={@refusal = none}
        />
        if @refusal is some(problem) {
          <p class="alert danger" role="alert">{problem.message()}</p>
        }
        <footer>
          <uploads.FileButton
            class="open-file"
            multiple={false}
            on.files={for file in value { take_file(file) }}
          >
            <Icon name={icons.folder_open}/>
            "Open a file"
          </uploads.FileButton>
          <button type="button" class="ghost" on.click={@is_open = false}>"Cancel"</button>
          <button class="primary">"Read the dump"</button>
        </footer>
      </form>
    </dialog.Dialog>
  }
}
