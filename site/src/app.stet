import icons { Icon }
import uploads
import widgets/toasts
import widgets/tooltips
import ./audit
import ./views/welcome { Welcome }
import ./views/workspace { Workspace }

view Page() {
  <uploads.DropZone class="page" on.files={audit.open_files(value)}>
    <header class="masthead">
      <span class="wordmark"><Icon name={icons.clock_8}/>"Time Clock Export Examiner"</span>
      if audit.open_files.running { <span role="status">"Reading the file…"</span> }
      if audit.file is not none {
        <uploads.FileButton multiple={false} on.files={audit.open_files(value)}>
          "Open another file"
        </uploads.FileButton>
      }
    </header>
    if audit.file is some(file) {
      <Workspace key={audit.files_opened} file={file}/>
    } else {
      <Welcome/>
    }
    <toasts.ToastList/>
    <tooltips.Tooltips delay={80ms}/>
  </uploads.DropZone>
}
