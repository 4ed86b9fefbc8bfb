// Goes around the screens of one circle.
import router
import ../../src/circles
import ./layout { Shell }

pub view CircleLayout(id: Text, children: view()) at "/circles/{id}" in Shell {
  live circle = await Server.circles.details(id)
  live section = router.segments().get(2) else ""

  <title>"{@circle.name} · That Fits Too"</title>
  <main class="flow">
    <header class="circle-header">
      <h1>{@circle.name}</h1>
      <nav class="sections" aria-label="This circle">
        <a href="/circles/{id}" aria-current={if @section == "" { "page" }}>
          "Play"
        </a>
        <a href="/circles/{id}/riddles" aria-current={if @section == "riddles" { "page" }}>
          "Riddle book"
        </a>
        <a href="/circles/{id}/players" aria-current={if @section == "players" { "page" }}>
          "Players"
        </a>
      </nav>
    </header>
    children()
  </main>
}
