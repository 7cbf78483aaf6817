// The rules: a short card that's always on the page, and a dialog with the whole story.
import widgets/dialog
import widgets/shortcuts
import ./blocks { MaterialSymbol }
import ./commands
import ./growth { Material, layer, most_sinking, shallow }

pub view RulesCard(on.more) {
  <section class="panel rules" aria-label="Rules">
    <p>"In each age the whole island sinks, and then each column under water gains:"</p>
    <ul>
      <li>
        <Bullet material={:coral}/>
        <span><b>"Coral"</b>" up to the surface, if it's 1 or {shallow} deep"</span>
      </li>
      <li>
        <Bullet material={:sand}/><span><b>"Sand"</b>", just one block, if it's deeper"</span>
      </li>
    </ul>
    <button class="link" on.click={on.more()}>"How to play"</button>
  </section>
}

view Bullet(material: Material) {
  <svg class="bullet" viewBox="-11 -11 22 22" aria-hidden="true">
    <MaterialSymbol material={material}/>
  </svg>
}

pub view HelpDialog(on.close, ...dialog) {
  <dialog.Dialog class="help" aria-label="How to play" on.close={on.close()} ...>
    <h2 tabindex="-1" autofocus>"How to play"</h2>
    <p>
      "A volcano sank, and a reef grew on its back. In each age the whole island sank 0 to "
      "{most_sinking} blocks. What a column gained then depended on how deep its top was."
    </p>
    <Depths/>
    <ol>
      <li>
        <b>"Read the cores."</b>
        " They show the age of some blocks, and whether some are coral or sand. Younger rock never "
        "lies under older rock."
      </li>
      <li>
        <b>"Log an age's sinking."</b>
        " The sea began at the line marked start, and the log has to bring it to today's. Only one "
        "log fits, though on Medium and Hard you'll have to think an age or two ahead."
      </li>
      <li>
        <b>"Paint that age in the cores,"</b>
        " by clicking or dragging its blocks in each drilled column."
      </li>
      <li>
        <b>"Fill"</b>
        " carries the oldest unsettled age across by your log, or you can paint it all by hand. "
        "Ages set from the oldest, once their sinking and their blocks are right."
      </li>
    </ol>
    <p>
      "If an age doesn't set after Fill, that counts as a miss. Solve an atoll the first time with "
      "no hints and no misses to earn a star."
    </p>
    <p>
      "To rule out a sinking yourself, switch on "<b>"Cross out"</b>" in the log and press its "
      "number, or just right-click the number. Do it again to rub the mark out. Your pencil costs "
      "nothing, and Hint passes over its marks."
    </p>
    <details>
      <summary>"Keyboard"</summary>
      <p>
        "A number picks that age's brush. In the section, the arrows move, Space paints, Shift "
        "with an arrow paints as it moves, and Delete erases."
      </p>
      <shortcuts.Sheet commands={commands.general}/>
    </details>
    <button class="primary" on.click={on.close()}>"Back to the reef"</button>
  </dialog.Dialog>
}

// What one age does at each depth, drawn by the game's own rule.
view Depths() {
  <svg
    class="depths"
    viewBox="0 -14 450 160"
    role="img"
    aria-label="What grows at depths of 0 to 4 blocks"
  >
    <rect class="water" width="450" height="120"/>
    for depth in 0..=4 {
      gained = layer(1, depth)
      <g class="depth" transform="translate({depth * 90} {depth * 26})">
        <rect class="bedrock" width="90" height={120 - depth * 26}/>
        for at, block in gained key at {
          <g class={block.material.name} transform="translate(45 {-13 - at * 26})">
            <rect x="-45" y="-13" width="90" height="26"/>
            <MaterialSymbol material={block.material}/>
          </g>
        }
        <text x="45" y={138 - depth * 26}>
          "{depth} deep: {gained.first()?.material.name else "nothing"}"
        </text>
      </g>
    }
  </svg>
}
