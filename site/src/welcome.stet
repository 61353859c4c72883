// What a visitor sees, at any address, until they sign in.
import router
import ../../share/pie { Slice }
import ./cabinet { Cabinet, PieWindow }
import ./how_to_play { HowToPlay }
import ./sign_in { SignInForm }

const on_show = [
  Slice { flavor: :cherry, price: 6, points: 8 },
  Slice { flavor: :lemon, price: 5, points: 4 },
  Slice { flavor: :pecan, price: 9, points: 11 },
]

pub view Welcome() {
  <div class="welcome">
    <hgroup>
      <h1>"The Last Coin Wins Pie"</h1>
      <p>
        if router.segments().first() == "booth" {
          "A friend has invited you to their booth."
        } else {
          "Everybody pays. One of you eats. A game of hidden coins for two to six."
        }
      </p>
    </hgroup>
    <div class="entrance"><SignInForm/></div>
    <div class="stack">
      <Cabinet>
        for slot, slice in on_show key slot {
          <PieWindow slot={slot} slice={slice} taker={if slot == 2 { "you?" } else { none }}/>
        }
      </Cabinet>
      <HowToPlay/>
    </div>
  </div>
}
