// The rules in full.
import widgets/dialog
import widgets/shortcuts
import ./keys

pub view Help(on.close) {
  <dialog.Dialog class="help" aria-label="How to play" on.close={on.close()}>
    <h2 tabindex="-1" autofocus>"How to play"</h2>
    <p>
      "Some dragonfish hunt by a red light that most deep-sea animals can't see. You have eight turns to out-eat a squid."
    </p>
    <h3 class="by-fish">"Sweep"</h3>
    <p>
      "Press or drag on the water. Your lamp reads up to six specks a turn, and they stay lit for you alone. You can go on moving after it's spent."
    </p>
    <h3 class="gold">"Eat"</h3>
    <p>
      "Tap or type a word of 3 to 6 lit letters from inside your dotted circle. Gold letters score 3 and the rest 1. A word of 4, 5 or 6 letters earns 1, 2 or 4 more. Each letter can be eaten only once."
    </p>
    <p>
      "A typed letter with no lit match left in reach is crossed out, and no word is ready while it's there. No sea has a J, Q, V, X or Z."
    </p>
    <h3 class="by-squid">"Beware the flash"</h3>
    <p>
      "Every meal, yours or the squid's, sets off a blue flash that shows the letters around it to you both. The squid then eats the best word that it can reach from letters with a blue rim. It knows nothing else. Before you eat, dotted blue rings mark what you'd give away."
    </p>
    <p>
      "While a word is ready, the panel names the squid's best reply among the letters that you've read. If your flash would show it a dark speck, the panel adds that unread letters may give it more, or a word. If it doesn't add that, a named reply is just what the squid will eat, and with none named it eats nothing without searching."
    </p>
    <p>"You have the last bite, so the squid never gets to use that flash."</p>
    <h3 class="by-squid">"Don't just lurk"</h3>
    <p>
      "A squid with no word searches, if you stayed dark this turn or it went hungry last turn. It swims to the one of 15 posts that's farthest from any eaten letter or earlier search, and its blue light shows you both the letters there. Then it eats, if it can. A bigger squid lights more. A solid blue circle warns you where it would search."
    </p>
    <h3>"Keys"</h3>
    <shortcuts.Sheet commands={keys.commands}/>
    <button class="primary" on.click={on.close()}>"Back to the water"</button>
  </dialog.Dialog>
}
