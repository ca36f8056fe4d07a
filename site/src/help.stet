// How to play.
import widgets/dialog
import ./advice { day_to_concede }
import ./game { deals_a_day, season_days }
import ./wealth { believers_for_money }
import ./web { swaps_in_web }

pub view Help(on.close) {
  <dialog.Dialog class="help" aria-label="Port guide" on.close={on.close()}>
    <h2 tabindex="-1" autofocus>"How to invent money"</h2>
    <p>
      "A good is money while {believers_for_money} or more species trust it. You win if you "
      "hold more of it than anyone else as day {season_days}'s market closes. Each day you make up "
      "to {deals_a_day} deals, and then the aliens trade among themselves. The last day has no "
      "night, so nothing more is made or used up, and no rent is due."
    </p>
    <p>
      "Only “End the day” ends a day, and the second half of a double tap or click never does. "
      "Until then, Undo takes back your moves. Choices in a row in “You're backing”, or in “Set "
      "aside from the rent”, count as one move."
    </p>
    <h3>"How aliens think"</h3>
    <ul>
      <li>
        "An alien takes only what it needs, or what it has lately seen swapped more often than the thing it gives up."
      </li>
      <li>
        "It doesn't bother with a good that it has seen under a third as often as the busiest, unless it needs it."
      </li>
      <li>
        "It sees its own swaps, its neighbors' and some others in passing. It forgets the oldest."
      </li>
      <li>"It trusts the good that it has seen most, once that fills two fifths of its memory."</li>
      <li>
        "You get one extra item for something that it needs or trusts, and one extra if it pays in "
        "its own wares. It holds back an extra if it's paying in the good that it trusts."
      </li>
      <li>
        "A seller that you subsidize weighs only your sweetener, which is what it accepts the swap for."
      </li>
    </ul>
    <h3>"Paying the rent"</h3>
    <ul>
      <li>
        "Each locker costs one item a night. Rent takes your other goods first, cheapest first, then "
        "the good that you're backing, then any that you've set aside, and last whatever is money "
        "after that day's market. The money goes last even if you're backing it. A locker that you "
        "can't pay for is taken back."
      </li>
      <li>"You're warned if it would reach any of those three, as things stand."</li>
      <li>
        "In “Your fortune”, you can set aside one good that you hold. That uses no deal, and lasts "
        "until you choose another or nothing, even while you have none left. You can still spend "
        "it, and rent still takes it rather than go unpaid."
      </li>
      <li>
        "Your seventh arm takes no notice of what's set aside, and a rival sets nothing aside."
      </li>
    </ul>
    <h3>"Playing against a rival"</h3>
    <ul>
      <li>
        "As you dock, you can ask for a rival. It backs spores against your shells, humming stones "
        "against your spores, and shells against your humming stones."
      </li>
      <li>
        "It moves when you end a day, before the market, and does just what your seventh arm would "
        "advise in its place. Undo never takes its moves back."
      </li>
      <li>
        "It has your rules, with its own arms, deals, lockers and rent. It isn't a species, so it "
        "trusts nothing, and you can't trade with it."
      </li>
      <li>
        "You need more of the money than the rival and every alien. Failing that, the center is the "
        "rival's if it has more than every alien, so it wins a tie with you."
      </li>
      <li>
        "It's moored at the station's top right, and its nameplate shows what it backs. Its panel has "
        "what it holds, and its last turn."
      </li>
    </ul>
    <h3>"Reading the station"</h3>
    <ul>
      <li>
        "Each alien has the color of the good that it makes. Its nameplate shows what it needs, which dims once it has one."
      </li>
      <li>"A ring round its berth shows the good that it trusts."</li>
      <li>
        "The lines are the aliens' last {swaps_in_web} swaps. Busy goods are pulled inward, and money "
        "sits at the center. While nothing is money, a busy good may get there."
      </li>
    </ul>
    <h3>"From an old hand"</h3>
    <ul>
      <li>"Bring your good's maker what it needs, every day."</li>
      <li>
        "Subsidize early. A swap advertises both its goods, so keep clear of the other front-runner."
      </li>
      <li>"If you buy up every last one, nobody will see it change hands."</li>
      <li>
        "From day {day_to_concede}, if another good is money, back that one. Your seventh arm will say so too."
      </li>
    </ul>
    <h3>"Coming back"</h3>
    <p>
      "Your game is kept in this browser, and plays by today's rules. You're told if they leave out "
      "any of your moves, or if the save can't be read. There's one save, so docking erases the "
      "game that's under way, and you're told which that is first."
    </p>
    <button class="primary" on.click={on.close()}>"Back to the port"</button>
  </dialog.Dialog>
}
