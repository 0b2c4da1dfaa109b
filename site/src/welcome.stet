// What a visitor sees before signing in.
import icons { Icon }
import router
import ./pot_drawing { Drawing }
import ./sign_in { SignInForm }

pub view Welcome() {
  <main class="welcome">
    <div class="stack">
      <div class="shelf">
        <Drawing plant={:herb} water={90}/>
        <Drawing plant={:flowers} water={60}/>
        <Drawing plant={:shrub} water={100}/>
        <Drawing plant={:vegetable} water={35}/>
        <Drawing plant={:trailing} water={70}/>
      </div>
      <h1>"Patio Care Within Reach"</h1>
      <p class="lead">"Tend your own patio, with the effort that you choose."</p>
      <ul class="promises">
        <li><Icon name={icons.droplets}/>"A round each day, driest pots first"</li>
        <li><Icon name={icons.gauge}/>"Never more than the limit you set"</li>
        <li><Icon name={icons.hand_helping}/>"The awkward pots saved for your helper"</li>
      </ul>
    </div>
    <div class="stack">
      if router.segments().first() == "join" {
        <p class="alert">"You've been invited to help. Sign in or create an account to accept."</p>
      }
      <SignInForm/>
    </div>
  </main>
}
