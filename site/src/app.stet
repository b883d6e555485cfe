import widgets/tooltips
import ./attention
import ./speaker
import ./views/floor { Floor }
import ./views/masthead { Masthead }
import ./views/member_card { MemberCard }
import ./views/order_paper { OrderPaper }
import ./views/whips_list { WhipsList }
import ./views/work_panel { WorkPanel }

view Page() {
  <div class="page">
    <Masthead game={speaker.current}/>
    <main class="sitting">
      <div class="agenda">
        <OrderPaper game={speaker.current}/>
        <WorkPanel game={speaker.current}/>
      </div>
      <Floor game={speaker.current} division={speaker.shown}/>
      <div class="lobby">
        <MemberCard game={speaker.current} division={speaker.shown} seat={attention.shown}/>
        if speaker.current.stage is :debate {
          <WhipsList game={speaker.current} division={speaker.shown}/>
        }
      </div>
    </main>
    <tooltips.Tooltips/>
  </div>
}
