// The first screen lists the user's circles, and starts new ones.
import router
import ../../share/game { min_guessers }
import ../../src/circles { Activity, ListedCircle }
import ./face { Face }
import ./how_to_play { ExampleRound, Steps }
import ./layout { Shell }
import ./phrases { name_list }

view HomeScreen() at "/" in Shell {
  live mine = await Server.circles.mine()

  if @mine.any(is_my_move) {
    <title>"Your move! · That Fits Too"</title>
  }
  <main class="flow">
    <h1>"Your circles"</h1>
    if @mine.is_empty() {
      <p class="muted">
        "A circle is three or more friends who riddle each other. Start one, or open a friend's invitation link."
      </p>
    }
    <ul class="circles">
      for listed in @mine { <CircleCard listed={listed}/> }
      <NewCircleForm/>
    </ul>
    if @mine.is_empty() {
      <section><h2>"How it's played"</h2><Steps/></section>
      <ExampleRound/>
    }
  </main>
}

view CircleCard(listed: ListedCircle) {
  <li class="card circle" class.my-move={is_my_move(listed)}>
    <h2><a href="/circles/{listed.id}">{listed.name}</a></h2>
    if listed.activity is some(activity) {
      <p class="latest-line">"“{activity.latest_line}”"</p>
    } else {
      <p class="latest-line muted">"No riddle just now"</p>
    }
    <p class="state">{state_of(listed)}</p>
    <div class="faces" role="img" aria-label={name_list(listed.players)}>
      for i, name in listed.players key i { <Face name={name}/> }
    </div>
  </li>
}

fn is_my_move(listed: ListedCircle) -> Bool {
  listed.is_awaited_juror or listed.activity?.is_my_move == true
}

fn state_of(listed: ListedCircle) -> Text {
  match (listed.activity, listed.is_awaited_juror) {
    (some(activity), true) if activity.is_my_move =>
      "{describe(activity)}, and a challenge needs your vote"
    (_, true) => "Your turn to judge a challenge"
    (some(activity), false) => describe(activity)
    (none, false) => if listed.players.size > min_guessers {
      "Anyone can start one"
    } else {
      "Invite some friends"
    }
  }
}

fn describe(activity: Activity) -> Text {
  if not activity.is_my_move { return "Waiting for {name_list(activity.awaited)}" }
  match activity.stage {
    :guessing => "Your turn to guess"
    :voting => "Your turn to vote"
    else => "Your riddle needs you"
  }
}

view NewCircleForm() {
  <li class="card new-circle">
    <h2>"Start a circle"</h2>
    <form
      class="one-line"
      key={1}
      on.submit={
        id = await Server.circles.create(form)
        router.push("/circles/{id}")
      }
    >
      <div>
        <input
          name="name"
          aria-label="Circle name"
          placeholder="Give it a name"
          required
          autocomplete="off"
        />
      </div>
      <button class="primary">"Start the circle"</button>
    </form>
  </li>
}
