// The first screen, for a matter that has no export yet.
import icons { Icon }
import ../state/sample
import ./paste { PasteForm }

pub view Welcome() {
  <main>
    <div class="pitch">
      <h1>"From reviewed pages to numbered volumes"</h1>
      <p>
        "Paste a page-by-page review export. Get back a delivery index, a log of withheld documents and a private table of old and new numbers."
      </p>
      <Illustration/>
      <ul>
        <li>
          <Icon name={icons.list_ordered}/>
          "Numbers run without gaps, and never change once delivered."
        </li>
        <li>
          <Icon name={icons.paperclip}/>"Each email stays beside its attachments, in one volume."
        </li>
        <li>
          <Icon name={icons.eye_off}/>"A withheld document's private fields stay out of the index."
        </li>
        <li><Icon name={icons.laptop}/>"Nothing is uploaded. Your work stays in this browser."</li>
      </ul>
    </div>
    <div class="panel">
      <PasteForm>
        <button type="button" class="end" on.click={sample.load()}>
          <Icon name={icons.ship}/>"Try a sample matter"
        </button>
      </PasteForm>
    </div>
  </main>
}

view Illustration() {
  <div class="fan" aria-hidden="true">
    for i, label in ["Email", "Page 2", "Attachment", "Document withheld"] key i {
      <div class="leaf" class.withheld={i == 3} style.rotate="{i * 3 - 5}deg">
        if i == 0 { <span class="clip"><Icon name={icons.paperclip}/></span> }
        <b>{label}</b>
        <span class="lines"></span>
        <code>"PROD00004{i + 1}"</code>
      </div>
    }
  </div>
}
