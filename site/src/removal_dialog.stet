// Asks before a household is removed, which nothing that it changes about itself may stop. So a
// screen draws this outside its table. `dialog.confirm` would close with the row that asked, and a
// new name can move that to another page, or out of a search.
import widgets/dialog
import ../../share/words

pub view RemovalDialog(title: Str, detail: Str, accept: Str, on.confirm, on.close) {
  <dialog.AlertDialog aria-label={title} on.close={on.close()}>
    <form on.submit={await on.confirm()}>
      <h2>{title}</h2>
      <p>"{detail} {words.calling_off_counts}"</p>
      <footer>
        <button type="button" on.click={on.close()}>"Cancel"</button>
        <button class="danger">{accept}</button>
      </footer>
    </form>
  </dialog.AlertDialog>
}
