// What comes between rounds: gathering enough friends, and locking in the next riddle.
import icons { Icon }
import ../../share/game { min_guessers }
import ../../share/pace { Pace }
import ../../src/circles { CircleDetails }
import ../../src/rounds
import ../../src/scores { Standing }
import ./invitation { InvitationLink }
import ./layout { Field }
import ./repeat_note { RepeatNote }

const ideas: List<Text> = [
  "a candle", "a mirror", "a shadow", "an echo", "a map", "a piano", "an egg", "a stamp", "a comb",
  "a river", "a pencil", "an umbrella", "a ladder", "a clock", "a cloud", "a needle", "an onion",
  "a bridge", "a kettle", "a pillow", "a snail", "a lighthouse", "a zipper", "a kite", "a glove",
  "a volcano", "a wallet", "a snowman", "a doorbell", "an anchor", "a balloon", "a library",
]

// After a round the form starts folded away, so that the finished grid stays in view.
pub view BetweenRounds(id: Text, circle: CircleDetails, up_next: Standing?, is_first: Bool) {
  live missing =
    min_guessers - circle.players.count(player => player.is_playing and not player.is_me)
  var is_writing = is_first

  <div class="card stack turn">
    if @missing > 0 {
      <hgroup>
        <h2>"Gather your friends"</h2>
        <p>
          "A riddle needs {min_guessers} people to guess at it, so you need {@missing} more. Send them this link, or ask anyone who is sitting out to come back."
        </p>
      </hgroup>
      <InvitationLink invitation={circle.invitation}/>
    } else {
      <div class="one-line">
        <UpNext player={up_next}/>
        if not @is_writing {
          <button class.primary={up_next?.is_me == true} on.click={@is_writing = true}>
            <Icon name={icons.feather}/>
            "Write a riddle"
          </button>
        }
      </div>
      if @is_writing { <NewRiddleForm circle_id={id}/> }
    }
  </div>
}

view UpNext(player: Standing?) {
  <hgroup>
    if player is some(next) and not next.is_me {
      <h2>"{next.name} is up next"</h2>
      <p>"But anyone who has a good one can go."</p>
    } else {
      <h2>"It's your turn to riddle"</h2>
      <p>"Think of something, and write one line that's true of it."</p>
    }
  </hgroup>
}

view NewRiddleForm(circle_id: Text) {
  var answer = ""

  // allow(unchecked-edit): the box starts empty, and its note replaces nothing.
  <form key={circle_id} on.submit={await Server.rounds.start(circle_id, form)}>
    <div class="one-line">
      <Field
        label="The secret answer"
        name="answer"
        value={edit @answer}
        aria-describedby="repeat-note"
        required
        autocomplete="off"
      />
      <RepeatNote circle_id={circle_id} text={@answer}/>
      <button type="button" on.click={@answer = ideas[Random.below(ideas.size)]}>
        <Icon name={icons.dices}/>
        "Inspire me"
      </button>
    </div>
    <Field
      label="The first line"
      name="first_line"
      placeholder="Something true, that gives little away"
      required
      autocomplete="off"
    />
    <label>
      "When are you playing?"
      <select name="pace" value="live">
        for pace in Pace.all key pace {
          <option value={pace.name}>"{pace.title} ({pace.detail})"</option>
        }
      </select>
    </label>
    <footer>
      <small class="muted caution">"You can't edit the answer or a line once it's posted."</small>
      <button class="primary"><Icon name={icons.lock}/>"Lock it in"</button>
    </footer>
  </form>
}
