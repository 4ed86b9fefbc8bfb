// The riddle book, and the page in it for one riddle.
import locale
import ../../src/board
import ../../src/book { Entry }
import ./challenging { ChallengeOffers }
import ./circle_layout { CircleLayout }
import ./grid { Grid }
import ./hearing_card { HearingCard }
import ./phrases { penalty }
import ./riddle_card { RiddleCard, VerseLine }

view BookScreen(id: Text, before: Int? = none) at "/circles/{id}/riddles" in CircleLayout {
  live page = await Server.book.page(id, before)

  if @page.entries.is_empty() {
    <p class="empty">"Each riddle that you finish is kept here, to try on other people."</p>
  }
  <ul class="book">
    for entry in @page.entries { <BookEntry circle_id={id} entry={entry}/> }
  </ul>
  <nav class="row" aria-label="Pages">
    if before is not none { <a href="/circles/{id}/riddles">"Newest riddles"</a> }
    if @page.older is some(older) {
      <a class="end" href="/circles/{id}/riddles?before={older}">"Older riddles"</a>
    }
  </nav>
}

// The answer is folded away, so that someone who missed the round can still have a go.
view BookEntry(circle_id: Text, entry: Entry) {
  <li class="card entry">
    <div class="row">
      <p class="eyebrow">"Riddle {entry.number}, by {entry.riddler}"</p>
      <span class="badge end" class.success={entry.is_solved}>
        if entry.is_solved { "Solved" } else { "Unsolved" }
      </span>
    </div>
    <blockquote>
      for i, line in entry.lines key i {
        <p><VerseLine text={line} is_untrue={entry.untrue_lines.has(i + 1)}/></p>
      }
    </blockquote>
    if entry.is_near_miss_overturned or not entry.untrue_lines.is_empty() {
      overturned: Text? = if entry.is_near_miss_overturned { "The near miss" } else { none }
      <p class="danger penalty">
        "{penalty(entry.riddler, entry.riddler_points, overturned: overturned)}."
      </p>
    }
    <details>
      <summary>"Show the answer"</summary>
      <strong>{entry.answer}</strong>
      if entry.decoy is some(decoy) {
        <p class="muted decoy">
          "{decoy.author}'s “{decoy.text}” fitted {decoy.points.with_noun("line", "lines")} too."
        </p>
      }
    </details>
    <div class="row">
      <small class="muted">{locale.date_time(entry.ended)}</small>
      <a
        class="end"
        href="/circles/{circle_id}/riddles/{entry.number}"
        aria-label="The grid of riddle {entry.number}"
      >
        "See the grid"
      </a>
    </div>
  </li>
}

view RiddleScreen(id: Text, number: Int) at "/circles/{id}/riddles/{number}" in CircleLayout {
  live shown = await Server.board.numbered(id, number)

  <div class="stack past-riddle">
    <RiddleCard board={@shown}/>
    <Grid board={@shown}/>
    <ChallengeOffers board={@shown}/>
    for hearing in @shown.hearings { <HearingCard hearing={hearing}/> }
  </div>
}
