// The form that takes an export, pasted or from a file.
import icons { Icon }
import uploads
import ../rules/problems { Problem }
import ../state/handlers
import ../state/matter

const problems_shown = 8

const example = """
  Page,Break,Parent,Decision,Private,Title
  REV-01,Y,,Produce,,Hull survey results
  REV-02,,,Produce,,
  REV-03,Y,REV-01,Withhold,Title,Note from counsel
  """

pub view PasteForm(on.loaded, children: view()) {
  var text = ""
  var problems = List<Problem>()
  var is_file_unreadable = false

  fn submit() {
    @is_file_unreadable = false
    handlers.load_export(@text) catch refused {
      @problems = refused.problems
      return
    }

    on.loaded()
  }

  action open(files: List<File>) {
    restart if running

    contents = await Files.read_text(files.first() else return)
    @problems = []
    @is_file_unreadable = contents is none
    if contents is some(found) { @text = found }
  }

  <form on.submit={submit()}>
    <uploads.DropZone on.files={open(value)}>
      <label>
        "Page list"
        <textarea wrap="off" spellcheck="false" placeholder={example} value={edit @text}></textarea>
      </label>
    </uploads.DropZone>
    if @is_file_unreadable {
      <p class="alert danger" role="alert">
        "That file isn't UTF-8 text. Save it as CSV UTF-8, or paste its cells."
      </p>
    }
    if not @problems.is_empty() {
      <Problems heading="The export wasn't read." problems={@problems}/>
    }
    <div class="row">
      <button class="primary">"Read the export"</button>
      <uploads.FileButton accept=".csv,.tsv,.txt" multiple={false} on.files={open(value)}>
        <Icon name={icons.folder_open}/>"Open a file"
      </uploads.FileButton>
      if @text.is_empty() and not matter.export_text.is_empty() {
        <button type="button" on.click={@text = matter.export_text}>
          <Icon name={icons.pencil}/>"Edit the current export"
        </button>
      }
      children()
    </div>
    <Guide/>
  </form>
}

pub view Problems(heading: Str, problems: [Problem]) {
  <div class="alert danger problems" role="alert">
    <strong>{heading}</strong>
    <ul>
      for i, problem in problems[..min(problems.size, problems_shown)] key i {
        <li>"Line {problem.line}: {problem.fault.message()}"</li>
      }
      if problems.size > problems_shown {
        <li>"And {(problems.size - problems_shown).with_commas()} more."</li>
      }
    </ul>
  </div>
}

view Guide() {
  <details>
    <summary>"What the columns mean"</summary>
    <p>
      "Paste CSV, or cells from a spreadsheet, with a row for each page. The first three columns here are required."
    </p>
    <dl>
      <dt>"Page"</dt>
      <dd>
        "The page's review number. List a page again, with the same details or blank ones, to add a second review."
      </dd>
      <dt>"Break"</dt><dd>"Y on the first page of each document."</dd>
      <dt>"Decision"</dt>
      <dd>
        "Produce, Redact, Withhold or Leave out, on every page. Redact, or Partly privileged, is for a page that goes out with part of it blacked out. Mark its document's other pages Produce."
      </dd>
      <dt>"Parent"</dt><dd>"For an attachment, any page of the email that it came with."</dd>
      <dt>"Private"</dt>
      <dd>
        "The fields to hide if the document is withheld or redacted, such as “Title; To”, or All."
      </dd>
      <dt>"Reviewer, Reason"</dt><dd>"Who decided, and why a page is withheld or redacted."</dd>
      <dt>"Title, Date, From, To, Custodian"</dt><dd>"The fields of the delivery index."</dd>
    </dl>
  </details>
}
