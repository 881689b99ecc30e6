// What a visitor sees: the promise that the app makes, and the form to sign in.
import icons { Icon }
import ./layout { Brand }
import ./sign_in { SignInForm }

pub view Welcome() {
  <main class="welcome">
    <section class="stack pitch">
      <Brand/>
      <h1>"Say why you're leaving, without being singled out."</h1>
      <ul class="points">
        <li>
          <Icon name={icons.calendar_clock}/>
          <div>"You choose the date" <small>"Your reply isn't used before then."</small></div>
        </li>
        <li>
          <Icon name={icons.layers}/>
          <div>
            "It waits for others"
            <small>"Personnel sees only totals, and never for a small group."</small>
          </div>
        </li>
        <li>
          <Icon name={icons.undo_2}/>
          <div>
            "You can take it back" <small>"Change or withdraw it until it's in a batch."</small>
          </div>
        </li>
      </ul>
    </section>
    <SignInForm/>
  </main>
}
