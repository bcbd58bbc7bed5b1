// The first screen, where a rehearsal shows off the request that's being considered.
import ./eclipse
import ./game { Setup }
import ./links
import ./requests { Request }
import ./rivals { Skill }
import ./saved_wins
import ./saving
import ./session
import ./theater { Theater }
import ./thumbnail { Thumbnail }

// This deal's moon leaves plenty of each silhouette in the light.
const rehearsed_deal = 3

live offered = links.challenge else saving.last_setup()

pub view Menu() {
  var request = @offered?.request else Request.hare
  var skill = @offered?.skill else Skill.novices

  <div class="sky"><Rehearsal key={@request} request={@request}/></div>
  <form class="panel menu" on.submit={session.begin(@request, @skill)}>
    <h1>"Shadows " <br/> <small>"for the"</small> " Eclipse"</h1>
    <p>
      "Keep one cutout, pin it against the sun, and pass the rest. After eight rounds, the best "
      "shadow wins. But only the part that the moon has spared will count."
    </p>
    <RequestChoice request={edit @request}/>
    <SkillChoice skill={edit @skill}/>
    if links.challenge is some(challenge) {
      <p class="challenge">"You've been challenged to deal {challenge.deal}."</p>
    }
    <button class="primary">"Begin the eclipse"</button>
  </form>
}

view Rehearsal(request: Request) {
  live rehearsal = game.rehearsal(Setup { deal: rehearsed_deal, request, skill: :apprentices })
  var step: eclipse.Step = 0

  task perform {
    for next in 1..=eclipse.rounds {
      await sleep(if next == 1 { 700ms } else { 2s })
      @step = next
    }
  }

  <Theater shown={@rehearsal} step={@step}/>
}

view RequestChoice(edit request: Request) {
  <div role="group" aria-labelledby="request-label">
    <h2 class="eyebrow" id="request-label">"The crowd asks for a"</h2>
    <div class="cards">
      for choice in Request.all {
        <button
          type="button"
          class="plain paper"
          aria-pressed={choice == @request}
          on.click={@request = choice}
        >
          <Thumbnail cells={choice.silhouette().keys()} span={26.0}/>
          {choice.title}
        </button>
      }
      for choice in Request.all { <Stars choice={choice}/> }
    </div>
  </div>
}

view Stars(choice: Request) {
  live count = saved_wins.stars(choice)
  live meaning = if Skill.all.get(@count - 1) is some(beaten) {
    "Your {choice.name} has won against {beaten.name}"
  } else {
    "Your {choice.name} has yet to win"
  }

  <span class="stars" role="img" tabindex="0" aria-label={@meaning} data-tip={@meaning}>
    "{"★".repeat(@count)}{"☆".repeat(Skill.all.size - @count)}"
  </span>
}

view SkillChoice(edit skill: Skill) {
  <div role="group" aria-labelledby="skill-label">
    <h2 class="eyebrow" id="skill-label">"Your rivals are"</h2>
    <div class="segmented">
      for choice in Skill.all {
        <button type="button" aria-pressed={choice == @skill} on.click={@skill = choice}>
          {choice.title}
        </button>
      }
    </div>
    <p class="habit">{@skill.habit}</p>
  </div>
}
