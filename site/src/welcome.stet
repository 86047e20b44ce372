// What a visitor sees: the rule, drawn small, and the form to sign in.
import icons { Icon }
import ./sign_in { SignInForm }

pub view Welcome() {
  <main class="welcome">
    <div class="pitch dark">
      <Icon name={icons.anchor}/>
      <h1>"Who Held Up the Ship"</h1>
      <p>"The baggage crew's stoppage sheet, shared by the foreman and the ship's agent."</p>
      <div class="sketch" aria-hidden="true">
        <span class="hatch party-ship">"Closed hatch"</span>
        <span class="belt party-terminal">"Broken belt"</span>
        <span class="rain party-nobody">"Weather"</span>
        <hr/>
        <span class="first party-ship">"Ship"</span>
        <span class="second party-terminal">"Terminal"</span>
        <span class="third party-nobody">"Free"</span>
      </div>
      <p>
        "Each idle minute is counted once. Weather makes it free. Otherwise it belongs to the earliest stoppage still running, and ties fall to the terminal."
      </p>
    </div>
    <div class="door"><SignInForm/></div>
  </main>
}
