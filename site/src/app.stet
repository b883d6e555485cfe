import widgets/tooltips
import ./speaker
import ./views/floor { Floor }
import ./views/masthead { Masthead }

view Page() {
  <div class="page">
    <Masthead game={speaker.current}/>
    <main class="sitting">
      <Floor game={speaker.current} division={speaker.shown}/>
    </main>
    <tooltips.Tooltips/>
  </div>
}
