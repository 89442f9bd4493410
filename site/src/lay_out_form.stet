// The manager's first step in a new book.
import time
import ../../src/setup
import ./layout { Field }

pub view LayOutForm() {
  var this_year = time.date(Clock.now()).year

  <p class="muted">
    "Count the advertising panels around your rink. They're numbered clockwise from the bench side, and you can add, remove and grade them afterward."
  </p>

  // allow(unchecked-edit): The fields only suggest values, and nothing has been saved yet.
  <form class="card" on.submit={await Server.setup.lay_out(form)}>
    <Field label="Panels along each side" name="on_each_side" type="number" value="10" required/>
    <Field label="Panels at each end" name="on_each_end" type="number" value="4" required/>
    <Field
      label="Year in which the season you're renewing starts"
      name="season"
      type="number"
      value="{@this_year}"
      required
    />
    <fieldset class="row side-by-side">
      <legend>"A season's price, in dollars"</legend>
      <Field label="Prime panel" name="prime" type="number" value="900" required/>
      <Field label="Standard panel" name="standard" type="number" value="600" required/>
      <Field label="Budget panel" name="budget" type="number" value="400" required/>
    </fieldset>
    <button class="primary">"Lay out the boards"</button>
  </form>
}
