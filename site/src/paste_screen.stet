// The manager pastes the old book in from a spreadsheet.
import router
import widgets/toasts
import ../../src/account
import ../../src/sheet
import ./layout { Shell }

const example = """
  Panel,Business,First year,Would rather have,Contact,Phone,Email,Notes
  12,Gino's Pizza,1996,6 5,Gino Marchetti,555-0122,,
  ,Ironwood Brewing,,,Max Feldman,555-0139,,
  """

view PasteScreen() at "/sponsors/paste" in Shell {
  live me = await Server.account.me()

  <title>"Paste from a spreadsheet"</title>
  <main class="flow narrow">
    <h1>"Paste from a spreadsheet"</h1>
    if @me.is_manager {
      <p>
        "Copy your cells, with their headings, and paste them here. Use the headings below, of which only Panel, Business and First year are needed. A row with no panel or first year joins the waiting list."
      </p>
      <pre>{example}</pre>
      <form
        on.submit={
          count = await Server.sheet.paste(form)
          form.reset()
          toasts.show("Entered {count.with_noun("business", "businesses")}.", kind: :success)
          router.push("/")
        }
      >
        <label>"Your rows" <textarea name="text" class="pasted" required></textarea></label>
        <footer><button class="primary">"Enter them all"</button></footer>
      </form>
    } else {
      <p class="empty">"Only the rink manager can paste in sponsors."</p>
    }
  </main>
}
