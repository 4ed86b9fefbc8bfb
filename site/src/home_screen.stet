// The first screen lists the user's circles, and starts new ones.
import router
import ../../src/circles { ListedCircle }
import ./layout { Field, Shell }

view HomeScreen() at "/" in Shell {
  live mine = await Server.circles.mine()

  <main class="flow">
    <h1>"Your circles"</h1>
    if @mine.is_empty() {
      <p class="empty">
        "You aren't in a circle yet. Start one, or open a friend's invitation link."
      </p>
    }
    <ul class="circles">
      for listed in @mine { <CircleCard listed={listed}/> }
    </ul>
    <NewCircleForm/>
  </main>
}

view CircleCard(listed: ListedCircle) {
  <li class="card stack">
    <h2><a href="/circles/{listed.id}">{listed.name}</a></h2>
    <p class="muted">{listed.players.join(", ")}</p>
  </li>
}

view NewCircleForm() {
  <form
    class="card"
    on.submit={
      id = await Server.circles.create(form)
      router.push("/circles/{id}")
    }
  >
    <h2>"Start a circle"</h2>
    <Field
      label="Circle name"
      name="name"
      placeholder="Sunday Sphinxes"
      required
      autocomplete="off"
    />
    <button class="primary">"Start the circle"</button>
  </form>
}
