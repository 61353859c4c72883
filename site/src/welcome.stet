// What a visitor sees, at any address, until they sign in.
import router
import ../../share/joining { anyone_may_join }
import ../../share/pie { Slice }
import ../../src/guests
import ./cabinet { Cabinet, PieWindow }
import ./how_to_play { HowToPlay }
import ./layout { Field }
import ./sign_in { SignInForm }

const on_show = [
  Slice { flavor: :cherry, price: 6, points: 8 },
  Slice { flavor: :lemon, price: 5, points: 4 },
  Slice { flavor: :pecan, price: 9, points: 11 },
]

pub view Welcome() {
  <div class="welcome">
    <hgroup>
      <h1>"The Last Coin Wins Pie"</h1>
      <p>
        if router.segments().first() == "booth" {
          "A friend has invited you to their booth."
        } else {
          "Everybody pays. One of you eats. A game of hidden coins for two to six."
        }
      </p>
    </hgroup>
    <div class="entrance stack">
      if anyone_may_join { <GuestForm/> }
      <SignInForm/>
    </div>
    <div class="stack">
      <Cabinet>
        for slot, slice in on_show key slot {
          <PieWindow slot={slot} slice={slice} taker={if slot == 2 { "you?" } else { none }}/>
        }
      </Cabinet>
      <HowToPlay/>
    </div>
  </div>
}

view GuestForm() {
  <form class="card sign-in" on.submit={await Server.guests.enter(form)}>
    <h2>"Come on in"</h2>
    <Field label="What shall we call you?" name="nickname" required autocomplete="nickname"/>
    <button class="primary">"Play as a guest"</button>
  </form>
}
