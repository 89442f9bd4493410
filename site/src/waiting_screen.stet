// The newcomers, in the order that they'll be called, and a form that adds one.
import editing { Draft }
import locale
import ../../src/directory { Row }
import ../../src/sponsors
import ../../src/typed_details { Details }
import ./contact_links { ContactLinks }
import ./details_fields { DetailsFields }
import ./layout { Shell }

view WaitingScreen() at "/waiting" in Shell {
  live book = await Server.directory.list()
  live newcomers = @book.rows.filter(row => row.status is :waiting)
  var draft = Draft<Details>.blank()

  <title>"Waiting list"</title>
  <main class="flow">
    <header>
      <hgroup>
        <h1>"Waiting list"</h1>
        <p>
          "Newcomers are called in this order, once every sponsor who wants a panel has passed."
        </p>
      </hgroup>
    </header>
    <div class="halves">
      <section>
        if @newcomers.is_empty() { <p class="empty">"Nobody is waiting for a panel."</p> }
        <ol class="list line">
          for row in @newcomers { <Newcomer row={row}/> }
        </ol>
      </section>
      <form
        class="card"
        edits={edit @draft}
        key={1}
        on.submit={
          _ = await Server.sponsors.add_newcomer(form)
          form.reset()
        }
      >
        <h2>"Add a newcomer"</h2>
        <DetailsFields details={edit @draft}/>
        <footer><button class="primary">"Add to the waiting list"</button></footer>
      </form>
    </div>
  </main>
}

view Newcomer(row: Row) {
  <li>
    <div>
      <a href="/sponsors/{row.id}">{row.name}</a>
      <small><ContactLinks person={row.person} phone={row.phone} email=""/></small>
    </div>
    if row.waiting_since is some(since) {
      <time class="muted">"Asked {locale.moment_date(since)}"</time>
    }
  </li>
}
