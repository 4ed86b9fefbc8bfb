// The form that locks in an answer and starts a round.
import icons { Icon }
import ../../share/pace { Pace }
import ../../src/rounds
import ./layout { Field }

const ideas: List<Text> = [
  "a candle", "a mirror", "a shadow", "an echo", "a map", "a piano", "an egg", "a stamp", "a comb",
  "a river", "a pencil", "an umbrella", "a ladder", "a clock", "a cloud", "a needle", "an onion",
  "a bridge", "a kettle", "a pillow", "a snail", "a lighthouse", "a zipper", "a kite", "a glove",
  "a volcano", "a wallet", "a snowman", "a doorbell", "an anchor", "a balloon", "a library",
]

pub view NewRiddleForm(circle_id: Text) {
  var answer = ""

  <form key={circle_id} on.submit={await Server.rounds.start(circle_id, form)}>
    <div class="one-line">
      <Field
        label="The secret answer"
        name="answer"
        value={edit @answer}
        required
        autocomplete="off"
      />
      <button type="button" on.click={@answer = ideas[Random.below(ideas.size)]}>
        <Icon name={icons.dices}/>
        "Inspire me"
      </button>
    </div>
    <Field
      label="The first line"
      name="first_line"
      placeholder="Something true, that gives little away"
      required
      autocomplete="off"
    />
    <label>
      "When are you playing?"
      <select name="pace" value="live">
        for pace in Pace.all key pace {
          <option value={pace.name}>"{pace.title} ({pace.detail})"</option>
        }
      </select>
    </label>
    <footer>
      <small class="muted">"You can't edit the answer or a line once it's posted."</small>
      <button class="primary"><Icon name={icons.lock}/>"Lock it in"</button>
    </footer>
  </form>
}
