// The link that brings friends into a circle, and the screen that it opens.
import browser
import icons { Icon }
import router
import widgets/toasts
import ../../src/account
import ../../src/membership
import ./account_screen { NameForm }
import ./face { Face }
import ./layout { Shell }

pub view InvitationLink(invitation: Str) {
  var origin = ""
  live link = "{@origin}/join/{invitation}"

  // The server draws this view too, and only the browser knows the address that it's at.
  task find_origin { @origin = window.origin }

  action copy_link() {
    skip if running

    if await Clipboard.write(@link) {
      toasts.show("Link copied. Send it to your friends.", kind: :success)
    } else {
      toasts.show(
        "This browser wouldn't copy it. Select the link and copy it yourself.",
        kind: :warning,
      )
    }
  }

  <div class="one-line">
    <input aria-label="Invitation link" readonly value={@link}/>
    <button on.click={copy_link()}><Icon name={icons.link}/>"Copy link"</button>
  </div>
}

view JoinScreen(invitation: Text) at "/join/{invitation}" in Shell {
  live invited = await Server.membership.peek(invitation)
  live my_name = await Server.account.my_name()
  live needs_new_name = @invited.my_circle is none and @invited.is_name_taken

  <title>"Join {@invited.circle_name}"</title>
  <main class="flow narrow">
    <div class="card stack invitation">
      <p class="eyebrow">"You're invited to play in"</p>
      <h1>{@invited.circle_name}</h1>
      <div class="faces">
        for i, name in @invited.players key i { <Face name={name}/> }
      </div>
      <p class="muted">{@invited.players.join(", ")}</p>
      if @invited.my_circle is some(id) {
        <a class="button primary" href="/circles/{id}">"You're in. Go and play"</a>
      } else {
        <button
          class="primary"
          disabled={@needs_new_name}
          on.click={
            id = await Server.membership.join(invitation)
            router.replace("/circles/{id}")
          }
        >
          "Join the circle"
        </button>
      }
    </div>
    if @needs_new_name {
      <p class="alert warning" role="alert">
        "Someone in this circle already has your name. Change yours to join."
      </p>
      <NameForm name={@my_name}/>
    }
  </main>
}
