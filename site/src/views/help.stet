// A short guide to the page, and its shortcuts.
import widgets/dialog
import widgets/shortcuts
import ../state/commands

pub view Help() {
  <dialog.Dialog class="help" aria-label="How it works" on.close={commands.close_help()}>
    <h2>"How it works"</h2>
    <ol>
      <li>"Describe your kiln, shelves and posts under Studio."</li>
      <li>"Add each piece to the cart, and drag it onto a shelf or press Load."</li>
      <li>"Stand tall pieces on the top round shelf, and build half shelves up beside them."</li>
      <li>"Print the guide, fire the kiln, and mark it as fired under Costs."</li>
      <li>"After a bisque, pieces go out for glazing. Press Glazed as each one comes back."</li>
    </ol>
    <p class="muted">
      "The arrow keys move the piece that has the focus, and Shift makes the steps finer. Enter goes to its buttons."
    </p>
    <shortcuts.Sheet commands={commands.all}/>
    <footer><button on.click={commands.close_help()}>"Close"</button></footer>
  </dialog.Dialog>
}
