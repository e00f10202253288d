// The dialog that asks before an example, a file or a fresh start replaces her work.
import widgets/dialog
import ../state/transfer
import ../state/workspace

pub view ReplaceQuestion() {
  <dialog.AlertDialog aria-labelledby="replace-title" on.close={workspace.decline()}>
    <h2 id="replace-title">"Replace your settings and clauses?"</h2>
    <p>"Undo can bring them back, but not after a reload."</p>
    <footer>
      <button on.click={workspace.decline()}>"Cancel"</button>
      <button class="primary" on.click={workspace.agree(() => transfer.save_file())}>
        "Download and replace"
      </button>
      <button class="danger" on.click={workspace.agree(() => {})}>
        "Replace"
      </button>
    </footer>
  </dialog.AlertDialog>
}
