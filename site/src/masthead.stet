// The top of the page, with the way to other atolls.
import icons { Icon }
import ./level { Atoll, Level }
import ./voyage

table Arrow | label: Str       | steps: Int | id: Literal {
  previous  | "Previous atoll" | -1         | "previous-atoll"
  next      | "Next atoll"     | 1          | "next-atoll"
}

fn Arrow.other(self) -> Arrow {
  if self == :next { :previous } else { :next }
}

// Each atoll's page is drawn afresh, so this carries the focus from an arrow to the atoll it opens.
var last_step: (Arrow, Atoll)? = none

pub view Masthead(atoll: Atoll, has_star: Bool) {
  task keep_focus {
    if @last_step.take() is some((arrow, opened)) and opened == atoll {
      Window.focus(if atoll.plus(arrow.steps) is none { arrow.other().id } else { arrow.id })
    }
  }

  <header class="masthead">
    <h1>"Cores From an Atoll"</h1>
    <nav aria-label="Atolls">
      <div class="levels">
        for level in Level.all {
          <a
            href={voyage.address(
              if level == atoll.level { atoll } else { voyage.first_unsolved(level) }
            )}
            aria-current={if level == atoll.level { "true" }}
          >
            {level.label}
          </a>
        }
      </div>
      <div class="stepper">
        <Step from={atoll} arrow={:previous}><Icon name={icons.chevron_left}/></Step>
        <span class="which">
          "No. {atoll.number}"
          if has_star {
            <span class="star" role="img" aria-label="Solved unaided">
              <Icon name={icons.star}/>
            </span>
          } else if voyage.has_solved(atoll) {
            <span class="solved" role="img" aria-label="Solved"><Icon name={icons.check}/></span>
          }
        </span>
        <Step from={atoll} arrow={:next}><Icon name={icons.chevron_right}/></Step>
      </div>
    </nav>
  </header>
}

view Step(from: Atoll, arrow: Arrow, children: view()) {
  if from.plus(arrow.steps) is some(to) {
    <a
      id={arrow.id}
      class="button ghost icon"
      href={voyage.address(to)}
      aria-label={arrow.label}
      data-tip={arrow.label}
      on.click={@last_step = (arrow, to)}
    >
      children()
    </a>
  } else {
    <button class="ghost icon" aria-label={arrow.label} disabled>children()</button>
  }
}
