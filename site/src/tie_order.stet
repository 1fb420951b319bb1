import ../../src/nominations { Slate }
import ./candidates { name_of }
import ./layout { Isolated }

pub view TieOrder(order: List<Text>, slate: Slate) {
  <div class="card stack">
    <h2>"Tie order"</h2>
    <p class="muted">"Drawn by lot before anyone voted. A tie goes to whoever is higher here."</p>
    <ol class="tie-order">
      for member in order { <li><Isolated text={name_of(slate, member).shown}/></li> }
    </ol>
  </div>
}
