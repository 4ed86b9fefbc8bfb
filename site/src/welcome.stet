// What a visitor sees, at whatever address they came to.
import router
import ./how_to_play { ExampleRound, Steps }
import ./layout { Brand }
import ./sign_in { SignInForm }

pub view Welcome() {
  live is_invited = router.segments().first() == "join"

  <main class="welcome">
    <div class="hero">
      <div class="pitch">
        <Brand/>
        <h1>"The riddle game where " <em>"wrong answers"</em> " score."</h1>
        <p>
          "If your guess honestly fits, you earn points, and the riddler has to add a line to shut it out. For three to twelve friends, in one evening or over a week."
        </p>
        if @is_invited {
          <p class="alert primary">
            "A friend has invited you to play. Create an account, or sign in, to join them."
          </p>
        }
      </div>
      <SignInForm is_new={@is_invited}/>
    </div>
    <Steps/>
    <ExampleRound/>
  </main>
}
