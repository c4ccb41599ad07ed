// The button that opens an owner's own records, with a dialog that says what the file needs.
import icons { Icon }
import uploads
import widgets/dialog
import ../desk { Desk }
import ../refusal { most_rows }

pub view Opener(edit desk: Desk, ...button) {
  var is_asking = false

  action open_file(file: File) {
    restart if running

    @desk.forget_refusal()
    text = await Files.read_text(file)
    if @desk.open(Files.name(file), text) { @is_asking = false }
  }

  fn open_first(files: [File]) {
    if files.first() is some(file) { open_file(file) }
  }

  fn cancel() {
    open_file.stop()
    @desk.forget_refusal()
    @is_asking = false
  }

  <button on.click={@is_asking = true} ...>
    <Icon name={icons.folder_open}/>"Open my records"
  </button>
  if @is_asking {
    <dialog.Dialog class="opener" aria-labelledby="opener-title" on.close={cancel()}>
      <uploads.DropZone class="stack" on.files={open_first(value)}>
        <h2 id="opener-title">"Did your own increases pay?"</h2>
        <p>
          "Choose a CSV file of up to {most_rows.with_commas()} rows, or drop one here. "
          <strong>"Include your past tenants too,"</strong>
          " or nobody will seem to have left. Nothing from the file is sent or stored."
        </p>
        <div class="row">
          <uploads.FileButton
            class="primary"
            accept=".csv,text/csv"
            multiple={false}
            aria-busy={open_file.running}
            on.files={open_first(value)}
          >
            "Choose a file"
          </uploads.FileButton>
          <button class="ghost end" on.click={cancel()}>"Cancel"</button>
        </div>
        if @desk.refused is some(refused) {
          <div class="refusal" role="alert">
            <strong>"{refused.name} wasn't opened."</strong>
            <ul>
              for i, sentence in refused.refusal.sentences() key i { <li>{sentence}</li> }
            </ul>
          </div>
        }
      </uploads.DropZone>
    </dialog.Dialog>
  }
}
