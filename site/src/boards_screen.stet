// The first screen: the rink, and what needs doing.
import ../../share/rink { season_label }
import ../../src/account
import ../../src/boards
import ./layout { Shell }
import ./lay_out_form { LayOutForm }
import ./rink_drawing { Rink }

view BoardsScreen() at "/" in Shell {
  live me = await Server.account.me()
  live boards = await Server.boards.all()

  <title>"The boards"</title>
  if @boards.season is some(season) {
    <main class="flow">
      <header>
        <hgroup><h1>"The boards"</h1><p>"{season_label(season)} season"</p></hgroup>
      </header>
      <Rink tiles={@boards.tiles}/>
    </main>
  } else {
    <main class="flow narrow">
      <h1>"Start the book"</h1>
      if @me.is_manager {
        <LayOutForm/>
      } else {
        <p class="empty">"The rink manager hasn't laid out the boards yet."</p>
      }
    </main>
  }
}
