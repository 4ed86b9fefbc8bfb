// One challenge: what's disputed, what each side says, and either its jury's vote or its ruling.
import icons { Icon }
import widgets/dialog
import widgets/relative_time { RelativeTime }
import widgets/toasts
import ../../share/game { cost_of_failed_challenge }
import ../../src/challenge { Ruling }
import ../../src/challenges
import ../../src/hearings { Hearing }
import ./phrases { fault, name_list, target_name }

pub view HearingCard(hearing: Hearing) {
  live id = hearing.id

  <article
    class="card stack hearing"
    class.open={hearing.ruling is none}
    class.mine={hearing.is_my_move}
    aria-label="Challenge to {target_name(hearing.target)} of riddle {@id.round}"
  >
    <div class="row">
      <p class="eyebrow">
        <a href="/circles/{@id.circle_id}/riddles/{@id.round}">"Riddle {@id.round}"</a>
        ", by {hearing.riddler}"
      </p>
      if hearing.ruling is some(ruling) {
        <span class="badge end ruling" class.danger={ruling.outcome == :upheld}>
          {describe(ruling)}
        </span>
      }
    </div>
    <h2>
      "{hearing.challenger} says that {target_name(hearing.target)} is {fault(hearing.target)}"
    </h2>
    <dl class="sides">
      <dt>"The answer"</dt>
      <dd class="quoted">{hearing.answer else ""}</dd>
      <dt>"Disputed"</dt>
      <dd class="quoted">{hearing.disputed}</dd>
      <dt>"{hearing.challenger}'s reason"</dt>
      <dd>{hearing.reason}</dd>
      if hearing.reply is some(reply) {
        <dt>"{hearing.riddler}'s reply"</dt>
        <dd>{reply}</dd>
      }
    </dl>
    match hearing.ruling?.outcome {
      none => <Jury hearing={hearing}/>
      some(:failed) => <p class="muted upshot">
        "It cost {hearing.challenger} {cost_of_failed_challenge.with_noun("point", "points")}."
      </p>
      some(:lapsed) => <p class="muted upshot">"Nobody else voted, so it cost nothing."</p>
      some(:upheld) => {}
    }
  </article>
}

view Jury(hearing: Hearing) {
  action vote(agrees: Bool) {
    skip if running

    announce(await Server.challenges.vote(hearing.id, agrees))
  }

  action count() {
    skip if running

    id = copy hearing.id
    if await dialog.confirm(
      "Count it without {name_list(hearing.awaited)}?",
      detail: "The ruling is final. Nobody is made to sit out.",
      accept: "Count it",
    ) {
      announce(await Server.challenges.count(id))
    }
  }

  if hearing.may_reply {
    <form
      class="one-line"
      key={hearing.id}
      on.submit={await Server.challenges.reply(hearing.id, form)}
    >
      <div>
        <input
          name="text"
          aria-label="Your reply"
          placeholder="Your one reply"
          required
          autocomplete="off"
        />
      </div>
      <button>"Send my reply"</button>
    </form>
  }
  if hearing.is_my_move {
    <div class="row">
      <button disabled={vote.running} on.click={vote(true)}>
        "Agree, it's {fault(hearing.target)}"
      </button>
      <button disabled={vote.running} on.click={vote(false)}>"Disagree"</button>
      <small class="muted">"You can't change your vote afterwards."</small>
    </div>
  }
  <div class="row">
    <span class="awaited">"Waiting for {name_list(hearing.awaited)}"</span>
    <small class="muted time-left">
      <Icon name={icons.hourglass}/>
      if hearing.is_overdue {
        "Time is up, but a late vote counts until someone has it counted."
      } else {
        <span>"Time runs out " <RelativeTime at={hearing.deadline}/></span>
      }
    </small>
    if hearing.is_overdue and not hearing.is_my_move {
      <button class="small" on.click={count()}>"Count it without them"</button>
    }
  </div>
}

// An earlier round's challenge leaves the play screen as soon as it has its ruling.
fn announce(ruling: Ruling?) {
  if ruling is some(given) { toasts.show("The ruling is in: {describe(given)}.") }
}

fn describe(ruling: Ruling) -> Text {
  match ruling.outcome {
    :upheld => "Upheld, {ruling.agreed} of {ruling.voted}"
    :failed => "Failed, {ruling.agreed} of {ruling.voted}"
    :lapsed => "Lapsed"
  }
}
