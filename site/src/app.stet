import notices { Notices }
import widgets/dialog
import widgets/tooltips
import ./speaker
import ./views/election_night { ElectionNight }
import ./views/ending { Ending }
import ./views/masthead { Masthead }
import ./views/opening { Opening }
import ./views/sitting { Sitting }

// A career is given up only once the player has said so, and nothing saves by another route.
claim before speaker.abandon_game() { dialog.confirm returned true }
claim never uses Storage.set except [speaker.change_shown]

live step = speaker.current.map(game => (game.session, game.votes_left, game.stage is :result(_)))

// On a small screen, a result would otherwise be announced somewhere above the window.
task return_to_top {
  restart on @step

  Window.scroll_to("page")
}

view Page() {
  <div id="page" class="page" tabindex="-1">
    // Left to itself, Stet lays a notice over the window's foot, where the main button is.
    <Notices class="notices"/>
    <Notices status class="notices"/>
    if speaker.current is some(game) {
      <Masthead game={game}/>
      if game.stage.is_sitting() {
        <Sitting game={game}/>
      } else if game.stage is :election(defeats) {
        <ElectionNight game={game} defeats={defeats}/>
      } else {
        <Ending game={game}/>
      }
    } else {
      <Opening/>
    }
    <dialog.ConfirmDialog/>
    <tooltips.Tooltips/>
  </div>
}
