// The first screen.
import ../../src/replies
import ./layout { Layout }

view HomeScreen() at "/" in Layout {
  live standing = await Server.replies.mine()

  if @standing.progress is :unsent { <p>"You haven't replied yet."</p> }
  <button on.click={Server.sign_out("/")}>"Sign out"</button>
}
