// The note under a box, which says whether what's in it has come up in this circle before.
import ../../src/repeats { Repeat }

// The server is asked once typing has paused for this long, and not at every key.
const pause = 200ms

pub view RepeatNote(circle_id: Text, text: Text) {
  var asked = ""

  task wait_for_a_pause {
    restart on text

    await sleep(pause)
    @asked = text
  }

  <p id="repeat-note" class="repeat-note muted" role="status">
    if text == @asked and not text.is_empty() { <Finding circle_id={circle_id} text={text}/> }
  </p>
}

view Finding(circle_id: Text, text: Text) {
  live found = Server.repeats.find(circle_id, text)

  if @found is some(some(repeat)) { {describe(repeat)} }
}

fn describe(repeat: Repeat) -> Text {
  match repeat {
    :answer(riddle) => "That was the answer to riddle {riddle}."
    :guess(guesser, riddle) => "{guesser} guessed that in riddle {riddle}."
  }
}
