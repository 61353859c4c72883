// The rules, for a player.

pub view HowToPlay() {
  <ol class="how-to-play">
    <li>
      <b>"Drop or peek. "</b>
      "On your turn, secretly drop one to three coins into a window, or pay the house a coin to see how many are in one."
    </li>
    <li><b>"Listen. "</b>"Everyone hears how many coins fell, but not where."</li>
    <li>
      <b>"Land the last coin. "</b>
      "Meet or pass a window's price and the slice is yours, whoever paid the rest. Everyone then sees who did. Nothing is refunded."
    </li>
    <li><b>"Fill your plate. "</b>"When the pie or the coins run out, the most points win."</li>
    <li>
      <b>"Make it a match. "</b>
      "The host can set up to six walls. Each begins with fresh coins, and the first turn moves one seat along. Between walls there's a break, until everyone is ready or a turn's time has passed. The most points over all the walls win."
    </li>
  </ol>
}
