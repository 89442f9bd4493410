// A button that acts on a whole list, once it has shown the list and asked. There's no button while
// the list is empty.
import widgets/dialog

// `on.accept` is sent the list that the question showed, even if `items` has changed since.
pub view ListButton<T: Copy + Owned>(
  label: Str,
  is_primary: Bool,
  items: List<T>,
  question: view(Int),
  item: view(T),
  note: Str,
  accept: Str,
  on.accept: List<T>,
) {
  var asked: List<T>? = none

  fn go_ahead() {
    listed = @asked.take() else return
    await on.accept(listed)
  }

  if not items.is_empty() {
    <button class.primary={is_primary} on.click={@asked = items}>{label}</button>
  }
  if @asked is some(asked) {
    <dialog.AlertDialog class="confirm listing" aria-labelledby="asked" on.close={@asked = none}>
      <h2 id="asked">question(asked.size)</h2>
      <ol>
        for index, listed in asked key index { <li>item(listed)</li> }
      </ol>
      <p>{note}</p>
      <div class="confirm-buttons">
        <button on.click={@asked = none}>"Cancel"</button>
        <button class="primary" on.click={await go_ahead()}>{accept}</button>
      </div>
    </dialog.AlertDialog>
  }
}
