import icons { Icon }
import uploads

// A box to paste a sheet in, which also takes a file. `children` say what was made of it.
pub view PasteBox(label: Str, hint: Str, example: Str, edit text: Text, children: view()) {
  var is_file_unreadable = false

  action open(files: List<File>) {
    restart if running

    content = await Files.read_text(files.first() else return)
    @is_file_unreadable = content is none
    @text = content else return
  }

  <uploads.DropZone class="paste-box card" on.files={open(value)}>
    <div class="row">
      <h2>{label}</h2>
      <uploads.FileButton
        class="ghost small end"
        aria-label="Open a file: {label}"
        accept=".csv,.tsv,.txt"
        multiple={false}
        on.files={open(value)}
      >
        <Icon name={icons.folder_open}/>"Open a file"
      </uploads.FileButton>
    </div>
    <p class="muted">{hint}</p>
    <textarea
      aria-label={label}
      placeholder={example}
      spellcheck="false"
      wrap="off"
      value={edit @text}
      on.input={@is_file_unreadable = false}
    ></textarea>
    <div class="reading" role="status">
      if @is_file_unreadable {
        <p class="alert danger">
          "That file can't be read. Save it as CSV UTF-8, or paste its cells."
        </p>
      }
      children()
    </div>
  </uploads.DropZone>
}
