// Challenging a line or the near miss of a finished round.
import locale
import widgets/dialog
import ../../share/game { cost_of_failed_challenge, riddler_points_if_upheld }
import ../../src/board { Board }
import ../../src/challenges
import ../../src/hearings { Offer }
import ./layout { Field }
import ./phrases { fault, target_name }

pub view ChallengeOffers(board: Board) {
  // This names its own round, so the form stays open if the next one starts meanwhile.
  var chosen: Offer? = none

  if not board.offers.is_empty() {
    <div class="card stack offers">
      <hgroup>
        <h2>"Was it fair?"</h2>
        <p>"Until {locale.date_time(board.challenges_close)}, you can put it to a jury."</p>
      </hgroup>
      <div class="row">
        for offer in board.offers key offer.target {
          <button class="small" on.click={@chosen = offer}>
            "Challenge {target_name(offer.target)}"
          </button>
        }
      </div>
    </div>
  }
  if @chosen is some(offer) {
    <ChallengeDialog offer={offer} on.close={@chosen = none}/>
  }
}

view ChallengeDialog(offer: Offer, on.close) {
  <dialog.Dialog aria-label="Your challenge" on.close={on.close()}>
    <form
      key={(offer.circle_id, offer.round, offer.target)}
      on.submit={
        await Server.challenges.make(offer.circle_id, offer.round, offer.target, form)
        await on.close()
      }
    >
      <h2>"Challenge {target_name(offer.target)} of riddle {offer.round}"</h2>
      <p class="disputed">"“{offer.disputed}”"</p>
      <Field
        label="Why is it {fault(offer.target)}?"
        name="reason"
        required
        autocomplete="off"
        autofocus
      />
      <small class="muted">
        "If it's upheld, the riddler gets {riddler_points_if_upheld} points for the round. If it fails, you lose {cost_of_failed_challenge}. You can't edit or withdraw it."
      </small>
      <footer>
        <button type="button" on.click={on.close()}>"Cancel"</button>
        <button class="primary">"Send the challenge"</button>
      </footer>
    </form>
  </dialog.Dialog>
}
