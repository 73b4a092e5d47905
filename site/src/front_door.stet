// What a visitor sees: the idea of the app, and the form to sign in or join.
import icons { Icon }
import ./sign_in { SignInForm }

pub view FrontDoor() {
  <main class="front-door">
    <hgroup>
      <h1>"Upstairs, Downstairs"</h1>
      <p>
        "Footsteps and piano practice carry between floors. Meet the neighbors above and below you, with a trade of quiet hours that you'd both welcome."
      </p>
    </hgroup>
    <div class="example" role="group" aria-label="An example of a trade">
      <div class="tone-practice">
        <span class="swatch"><Icon name={icons.music}/></span>
        <p><small>"Upstairs gets"</small><b>"An untroubled practice hour on Wednesday"</b></p>
      </div>
      <div class="tone-quiet">
        <span class="swatch"><Icon name={icons.moon}/></span>
        <p><small>"Downstairs gets"</small><b>"A quiet hour on Sunday morning"</b></p>
      </div>
    </div>
    <div class="form"><SignInForm/></div>
  </main>
}
