import widgets/tooltips
import ./speaker
import ./views/floor { Floor }
import ./views/masthead { Masthead }
import ./views/order_paper { OrderPaper }

view Page() {
  <div class="page">
    <Masthead game={speaker.current}/>
    <main class="sitting">
      <div class="agenda"><OrderPaper game={speaker.current}/></div>
      <Floor game={speaker.current} division={speaker.shown}/>
    </main>
    <tooltips.Tooltips/>
  </div>
}
