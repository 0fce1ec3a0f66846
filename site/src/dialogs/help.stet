// The rules and the controls.
import widgets/shortcuts
import ../keyboard
import ../map/legend { Legend }
import ../state/game

pub view Help() {
  <p>
    "Someone has been opening hydrants. To find out which, write a direction and an amount on every pipe, and mark the hydrants that are open. Only the open ones have to be marked."
  </p>
  <Legend draw={game.street.draw}/>
  <ol>
    <li>
      <strong>"Every junction balances. "</strong>"The units arriving equal those leaving or used."
    </li>
    <li>
      <strong>"Water never flows around a closed loop. "</strong>"It may split and join again."
    </li>
    <li><strong>"No pipe carries more than its capacity. "</strong>"Some carry nothing."</li>
  </ol>
  <p>
    "If you're stuck, circle a group of junctions. The group has to balance too, and only the pipes that cross its boundary count. Every street has one answer, and none needs a guess."
  </p>
  <h3>"With a pencil"</h3>
  <p>
    "If you only know what a pipe might carry, pencil in a range. On its pad, press a direction for anything from 1 up to the capacity, or press Range and then the two ends. The pipe is still blank. Writing covers its range, and Erase uncovers it."
  </p>
  <p>
    "A range that excludes 0 counts as water running that way, so it can close a loop. A circle tells you the least and the most that your ranges leave, and whether it can't balance."
  </p>
  <h3>"With a keyboard"</h3>
  <p>
    "Tab moves round the map, and Enter picks. On a pipe, an arrow key sends one more unit its way, a digit writes that amount, the same digit again turns it round, and Backspace erases."
  </p>
  <p>
    "To pencil, press P and then a digit for each end, with an arrow first to say which way. So P ← 8 9 is 8 to 9 west. P and the same arrow twice pencils just that direction, and P and Backspace rubs out."
  </p>
  <shortcuts.Sheet commands={keyboard.commands}/>
}
