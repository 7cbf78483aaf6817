// The top of the page, with the way to other atolls.
import icons { Icon }
import ./level { Atoll, Level }
import ./voyage

pub view Masthead(atoll: Atoll) {
  <header class="masthead">
    <h1>"Cores From an Atoll"</h1>
    <nav aria-label="Atolls">
      <div class="levels">
        for level in Level.all {
          <a
            href={voyage.address(
              if level == atoll.level { atoll } else { voyage.first_unsolved(level) }
            )}
            aria-current={if level == atoll.level { "true" }}
          >
            {level.label}
          </a>
        }
      </div>
      <div class="stepper">
        <Step to={atoll.plus(-1)} label="Previous atoll"><Icon name={icons.chevron_left}/></Step>
        <span class="which">
          "No. {atoll.number}"
          if voyage.has_solved(atoll) {
            <span class="solved" role="img" aria-label="Solved"><Icon name={icons.check}/></span>
          }
        </span>
        <Step to={atoll.plus(1)} label="Next atoll"><Icon name={icons.chevron_right}/></Step>
      </div>
    </nav>
  </header>
}

view Step(to: Atoll?, label: Str, children: view()) {
  if to is some(atoll) {
    <a class="button ghost icon" href={voyage.address(atoll)} aria-label={label} data-tip={label}>
      children()
    </a>
  } else {
    <button class="ghost icon" aria-label={label} disabled>children()</button>
  }
}
