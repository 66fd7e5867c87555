import icons { Icon }
import uploads
import ../state/whole_family

pub view Keeping() {
  <footer class="keeping">
    <p class="muted">
      "Everything that you enter stays in this browser. Save a copy to keep it safe, or to send it to the family."
    </p>
    <div class="row">
      <button disabled={whole_family.is_empty} on.click={whole_family.download()}>
        <Icon name={icons.download}/> "Save a copy"
      </button>
      <uploads.FileButton
        accept=".json,application/json"
        multiple={false}
        on.files={for file in value { whole_family.open_file(file) }}
      >
        <Icon name={icons.folder_open}/>
        "Open a copy"
      </uploads.FileButton>
      <button class="ghost" disabled={whole_family.is_empty} on.click={whole_family.start_afresh()}>
        "Start afresh"
      </button>
      <button
        class="ghost"
        disabled={whole_family.is_example}
        on.click={whole_family.show_example()}
      >
        "Show the example"
      </button>
    </div>
  </footer>
}
