// The first screen, which is the studio for a painter, and a relative's own plates for anyone else.
import icons { Icon }
import ../../src/account
import ../../src/spelling
import ./layout { Shell }
import ./request_list { RequestList }
import ./studio_table { Studio }

view Home() at "/" in Shell {
  live is_painter = await Server.account.is_painter()
  live requests = await Server.spelling.mine()

  <title>"Plates"</title>
  <main class="flow">
    if @is_painter {
      <header>
        <h1>"The studio"</h1>
        <a class="button primary" href="/new"><Icon name={icons.plus}/>"New plate"</a>
      </header>
      <Studio/>
      if not @requests.is_empty() {
        <h2>"Plates that you spell"</h2>
        <RequestList requests={@requests}/>
      }
    } else {
      <h1>"Your plates"</h1>
      <RequestList requests={@requests}/>
    }
  </main>
}
