// The first screen, which is the studio for a painter.
import ../../src/account
import ../../src/studio
import ../../src/spelling
import ./layout { Shell }
import ./request_list { RequestList }

view Home() at "/" in Shell {
  live is_painter = await Server.account.is_painter()
  live requests = await Server.spelling.mine()

  <title>"Plates"</title>
  <main class="flow">
    <header>
      <h1>"Plates"</h1>
      if @is_painter { <a class="button primary" href="/new">"New plate"</a> }
    </header>
    if @is_painter { <Studio/> }
    if not @is_painter or not @requests.is_empty() { <RequestList requests={@requests}/> }
  </main>
}

view Studio() {
  live plates = Server.studio.list()

  <ul class="list">
    for plate in @plates else [] { <li><a href="/plates/{plate.id}">{plate.name}</a></li> }
  </ul>
}
