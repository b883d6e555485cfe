import widgets/tooltips
import ./speaker
import ./views/election_night { ElectionNight }
import ./views/masthead { Masthead }
import ./views/sitting { Sitting }

view Page() {
  <div class="page">
    <Masthead game={speaker.current}/>
    match speaker.current.stage {
      :election(defeats) => <ElectionNight game={speaker.current} defeats={defeats}/>
      else => <Sitting game={speaker.current}/>
    }
    <tooltips.Tooltips/>
  </div>
}
