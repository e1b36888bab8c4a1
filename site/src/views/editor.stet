// The dialog in which a snapshot is pasted, typed or loaded from a file.
import uploads
import extra/code_view { CodeField, Mark }
import widgets/dialog
import ../session
import ../text/reader { Problem, read_snapshot }

const example: Str = embed "../samples/example.txt"
const max_problems_listed = 4

var is_open = false

// The draft outlasts the dialog, so a stray Escape loses nothing.
pub var draft = ""
var was_refused = false
var has_unreadable_file = false

// A file's text waits here while we ask whether it should replace the draft.
var waiting_text: Text? = none

// A draft that's just as it came from a file can be replaced without asking.
var loaded_text = ""

// Nobody is told about a line that they're still typing, until they've tried to open it.
live problems: List<Problem> = if @was_refused and read_snapshot(@draft) is :refused(found) {
  found
} else {
  []
}

table work_title(has_cuts: Bool, has_marks: Bool) -> Text? {
  true  | true  => "cuts and marks"
  true  | false => "cuts"
  false | true  => "marks"
  false | false => none
}

live would_drop: Text? = if @draft == session.pasted {
  none
} else {
  work = session.all_work[:pasted]
  work_title(not work.cuts.is_empty(), not work.marks.is_empty())
}

pub fn show_editor() {
  if @draft.is_blank() { @draft = session.pasted }
  @has_unreadable_file = false
  @waiting_text = none
  @is_open = true
}

pub fn resume(text: Text) { @draft = text }

pub fn show_problems() {
  @was_refused = true
  show_editor()
}

fn explore() {
  @was_refused = not session.open_text(@draft)
  @is_open = @was_refused
}

action load_file(files: List<File>) {
  restart if running

  @waiting_text = await Files.read_text(files.first() else return)
  @has_unreadable_file = @waiting_text is none
  if @draft.is_blank() or @draft == @loaded_text { use_file() }
}

fn use_file() {
  text = @waiting_text.take() else return

  // The field draws a lone CR as the end of a line, so it has to be read as one.
  @draft = text.replace("\r\n", "\n").replace("\r", "\n")
  @loaded_text = @draft
  if @is_open and @would_drop is none { explore() }
}

pub view Editor() {
  if not @is_open { return }
  <dialog.Dialog class="editor" aria-label="Paste a snapshot" on.close={@is_open = false}>
    <h2>"Paste a snapshot"</h2>
    <div class="body">
      <uploads.DropZone class="drop" on.files={load_file(value)}>
        // The field would indent at Tab, and its way out is Escape, which closes the dialog.
        <CodeField
          aria-label="Objects and references"
          autofocus
          placeholder={example}
          marks={mistake_ranges(@draft, @problems)}
          value={edit @draft}
          on.keydown={if event.key == "Tab" { event.stop_propagation() }}
        />
      </uploads.DropZone>
      <Format/>
    </div>
    <Problems/>
    if @would_drop is some(work) {
      <p role="status">"Exploring this will drop the {work} in your snapshot."</p>
    }
    <FileQuestion/>
    <footer>
      <uploads.FileButton multiple={false} on.files={load_file(value)}>
        "Load a file"
      </uploads.FileButton>
      if @draft.is_blank() {
        <button class="ghost" on.click={@draft = example}>"Use this example"</button>
        if session.origin is :sample(sample) {
          <button class="ghost" on.click={@draft = sample.listing()}>
            "Start from the open app"
          </button>
        }
      }
      <button class="end" on.click={@is_open = false}>"Close"</button>
      <button class="primary" disabled={@draft.is_blank()} on.click={explore()}>"Explore"</button>
    </footer>
  </dialog.Dialog>
}

view FileQuestion() {
  if @waiting_text is none { return }
  <div class="question" role="alert">
    "Replace your text with the file’s?"
    <button on.click={use_file()}>"Replace it"</button>
    <button autofocus on.click={@waiting_text = none}>"Keep my text"</button>
  </div>
}

view Format() {
  <div class="format">
    <h3 class="caption">"A line for each object"</h3>
    <code>"name size [type] [root]"</code>
    <p>"Sizes look like 64, 1.5MB or 2KiB. End with "<b>"root"</b>" if it always stays alive."</p>
    <h3 class="caption">"A line for each reference"</h3>
    <code>"holder -> held [label] [weak]"</code>
    <p>"End with "<b>"weak"</b>" if it keeps nothing alive."</p>
    <p>
      "Lines may come in any order. Put quotes round words that have spaces. A # by itself starts a comment."
    </p>
    <p>"Nothing that you paste leaves your browser."</p>
  </div>
}

view Problems() {
  if @has_unreadable_file {
    <p class="problems" role="alert">"That file isn’t UTF-8 text."</p>
  }
  if @problems.is_empty() { return }
  <ul class="problems" role="alert">
    for index, problem in @problems[..min(@problems.size, max_problems_listed)] key index {
      <li>
        if problem.line is some(line) { <b>"Line {line}: "</b> }
        {problem.message}
      </li>
    }
    if @problems.size > max_problems_listed {
      <li>"And {(@problems.size - max_problems_listed).with_commas()} more."</li>
    }
  </ul>
}

// What the field underlines, which is the whole line of each problem.
fn mistake_ranges(text: Str, found: [Problem]) -> List<Mark> {
  lines = text.lines()
  found
    .filter_map(problem => problem.line)
    .map(line => Mark { line, start: 0, end: lines[line - 1].size })
}
