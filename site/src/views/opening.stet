// The first screen, where the Speaker learns the bad news and chooses a great work.
import ../rules/bills { Work }
import ../rules/game { Seed, max_seed }
import ../speaker
import ./monument { Postcard }
import ./parts { StepButton }
import ./the_speaker { TheSpeaker }

table difficulty(work: Work) -> Str {
  :lighthouse  => "A gentle start"
  :viaduct     => "A fair fight"
  :observatory => "Every vote counts"
}

pub view Opening() {
  var chosen = Work.lighthouse
  var number = "{1 + Random.below(max_seed)}"
  live seed = read_seed(@number)

  fn begin() {
    if @seed is some(seed) { speaker.start_game(seed, @chosen) }
  }

  <main class="interlude">
    <TheSpeaker/>
    <h1>"The Reluctant Speaker"</h1>
    <p class="story">
      "When the Parliament of Dither needed a Speaker, everyone else stepped back. You may resign once you’ve passed "
      <b>"one great public work"</b>
      ". You have eight sessions, an empty treasury, and three people who owe you a vote."
    </p>
    <fieldset class="works">
      <legend class="eyebrow">"Choose your way out"</legend>
      for work in Work.all {
        <label class="work-choice" class.paper={work == @chosen}>
          <input
            type="radio"
            name="work"
            aria-label={work.title}
            checked={work == @chosen}
            on.change={@chosen = work}
          />
          <Postcard work={work} percent={if work == @chosen { 100 } else { 0 }}/>
          <span><b>"The {work.title}"</b>"{work.cost} crowns · {difficulty(work)}"</span>
        </label>
      }
    </fieldset>
    <StepButton label="Take the chair, I suppose" is_disabled={@seed is none} on.press={begin()}/>
    <label class="seed">
      "Parliament No."
      <input inputmode="numeric" value={edit @number} on.keydown.enter={begin()}/>
    </label>
    <p class="aside" role="status">
      if @seed is none {
        "Choose a number from 1 to {max_seed}."
      } else {
        "Give a friend the number, and they’ll start with the same members and bills."
      }
    </p>
  </main>
}

fn read_seed(text: Str) -> Seed? { Seed.of(try text.trim().to_int()) }
