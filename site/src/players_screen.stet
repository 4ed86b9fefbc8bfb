// Who is in a circle, and the ways in and out of it.
import router
import widgets/dialog
import ../../share/game { max_members }
import ../../src/circles { Player }
import ../../src/membership
import ./circle_layout { CircleLayout }
import ./face { Face }
import ./invitation { InvitationLink }
import ./scoreboard { ScoreTable }
import ../../src/scores

view PlayersScreen(id: Text) at "/circles/{id}/players" in CircleLayout {
  live circle = await Server.circles.details(id)
  live scoreboard = await Server.scores.scoreboard(id)

  action leave() {
    skip if running

    detail = "You'll need an invitation to come back. If you're the riddler, your round will end, once any vote is counted."
    if await dialog.confirm(
      "Leave {@circle.name}?",
      detail: detail,
      accept: "Leave",
      is_destructive: true,
    ) {
      await Server.membership.leave(id)
      router.replace("/")
    }
  }

  action replace_link() {
    skip if running

    if await dialog.confirm(
      "Replace the link?",
      detail: "The old one will stop working.",
      accept: "Replace",
    ) {
      await Server.membership.replace_invitation(id)
    }
  }

  <div class="card stack">
    <hgroup>
      <h2>"Where the points came from"</h2>
      <p>
        "Wrong guesses that fit, right answers, riddles that were solved or overturned, and challenges that failed."
      </p>
    </hgroup>
    <ScoreTable standings={@scoreboard.standings}/>
  </div>
  <div class="columns">
    <div class="card stack">
      <h2>"Members"</h2>
      <ul class="list members">
        for player in @circle.players {
          <MemberRow
            circle_id={id}
            player={player}
            may_remove={@circle.am_host and not player.is_me}
          />
        }
      </ul>
      <div><button on.click={leave()}>"Leave this circle"</button></div>
    </div>
    <div class="card stack">
      <h2>"Invite friends"</h2>
      <p class="muted">"Anyone who has this link can join, up to {max_members} members."</p>
      <InvitationLink invitation={@circle.invitation}/>
      if @circle.am_host {
        <div><button on.click={replace_link()}>"Replace the link"</button></div>
      }
    </div>
  </div>
}

view MemberRow(circle_id: Text, player: Player, may_remove: Bool) {
  action remove() {
    skip if running

    detail = "The invitation link will be replaced, so that they can't come back by it."
    if await dialog.confirm(
      "Remove {player.name}?",
      detail: detail,
      accept: "Remove",
      is_destructive: true,
    ) {
      await Server.membership.remove(circle_id, player.id)
    }
  }

  <li>
    <Face name={player.name}/>
    <div class="name">{player.name}</div>
    if player.is_host { <span class="badge">"Host"</span> }
    if may_remove {
      <button class="small" aria-label="Remove {player.name}" on.click={remove()}>"Remove"</button>
    }
  </li>
}
