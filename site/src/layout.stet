// What the screens share.
import icons { Icon }
import tab
import widgets/dialog
import widgets/toasts
import ../../src/account
import ./face { Face }
import ./how_to_play { Steps }
import ./sign_in { SignInAgain }

// Goes around every screen.
pub view Layout(children: view()) {
  <title>"That Fits Too"</title>
  if Server.session_ended { <SignInAgain/> }

  // An invisible screen keeps its typing and its scroll position.
  <div class.signed-out={Server.session_ended}>children()</div>

  // The last title wins, and the screen's may be private.
  if Server.session_ended { <title>"Sign in again"</title> }
}

// Goes around the screens that need an account.
pub view Shell(children: view()) in Layout {
  live name = await Server.account.my_name()
  var is_reading_rules = false

  // Keeps every screen up to date with what the other players do.
  task live { await Server.follow_changes() }

  // That rests while the tab is hidden, which is when its title should say that it's their move.
  task check_while_hidden {
    run while not tab.visible

    loop {
      await sleep(20s)
      Server.refresh()
    }
  }

  <div class="shell">
    <header>
      <Brand/>
      <div class="row end">
        <button class="ghost" aria-label="How to play" on.click={@is_reading_rules = true}>
          <Icon name={icons.circle_question_mark}/>
          <span class="wide-only">"How to play"</span>
        </button>
        <a class="account-link" href="/account" aria-label="Your account"><Face name={@name}/></a>
        <button class="ghost" aria-label="Sign out" on.click={Server.sign_out("/")}>
          <Icon name={icons.log_out}/>
          <span class="wide-only">"Sign out"</span>
        </button>
      </div>
    </header>
    children()
  </div>
  if @is_reading_rules {
    <dialog.Dialog aria-label="The rules" on.close={@is_reading_rules = false}>
      <div class="stack">
        // With the focus on the button, a phone would open this scrolled to its end.
        <h2 tabindex="-1" autofocus>"How to play"</h2>
        <Steps/>
        <button class="primary" on.click={@is_reading_rules = false}>"Got it"</button>
      </div>
    </dialog.Dialog>
  }
  <dialog.ConfirmDialog/>
  <toasts.ToastList/>
}

pub view Brand() {
  <a class="brand" href="/"><span class="mark"><Icon name={icons.puzzle}/></span>"That Fits Too"</a>
}

// An input and its label. If what's typed is refused, Stet puts the reason after the label, inside
// the div.
pub view Field(label: Str, ...input) {<div><label>{label} <input .../></label></div>}
