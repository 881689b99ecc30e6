// The first screen.
import ../../src/replies
import ./layout { Layout }

view HomeScreen() at "/" in Layout {
  live answers = await Server.replies.mine()

  if @answers is none { <p>"You haven't replied yet."</p> }
  <button on.click={Server.sign_out("/")}>"Sign out"</button>
}
