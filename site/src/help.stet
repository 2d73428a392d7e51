// How to play.
import icons { Icon }
import widgets/dialog
import widgets/shortcuts
import ./keys

pub view Help(on.close) {
  <dialog.Dialog aria-label="How to play" on.close={on.close()}>
    <header>
      <h2>"How to play"</h2>
      <button class="ghost icon" aria-label="Close" on.click={on.close()}>
        <Icon name={icons.x}/>
      </button>
    </header>
    <p>"Build a room of exactly the size that the doll asks for, with all of her inside it."</p>
    <ul>
      <li>
        "Choose a size, point at the frame to move the wand, and click to blow. With a finger, drag and let go."
      </li>
      <li>
        "A bubble sticks where it lands, and shoves the cluster until it balances in the middle again."
      </li>
      <li>
        "A wall that touches a red thorn pops. Its two rooms become one, with all the air of both."
      </li>
      <li>"If that’s an outer wall, the air escapes. Don’t let it be hers."</li>
      <li>
        "Once in each puzzle, while the walls are at rest, Deep breath adds 3 puffs to your breath. Take it before you run out. A win then earns just one star, but never lowers your best. Undo or Start over gives it back."
      </li>
    </ul>
    <p>"She can tell you what lies ahead, and it costs no star."</p>
    <ul>
      <li>
        "Look ahead foretells the wand’s bubble. Faint lines show where the walls would come to rest, and a ring marks each thorn that would pop one."
      </li>
      <li>
        "At a dead end, no choice of rooms and breath adds up to her request, even with the deep breath, and she says so. Undo, or start over. If she doesn’t, that’s no promise that you can still win."
      </li>
      <li>
        "Hint gives her own next bubble if her way still wins, or else one bubble that wins at once, or else how many to undo."
      </li>
    </ul>
    <div class="wide-only"><shortcuts.Sheet commands={keys.commands}/></div>
    <p class="wide-only muted">"The keys 1 to 6 choose a size too."</p>
  </dialog.Dialog>
}
