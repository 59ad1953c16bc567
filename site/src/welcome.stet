// What a visitor sees above the sign-in form.
import router
import ../../share/lengths { foot, inch }
import ../../share/plan { Outline, Plan }
import ./drawing { Thumbnail }
import ./framing
import ./patterns

fn showpiece() -> Plan {
  bare = Plan { outline: Outline { width: 20 * foot, depth: 5 * foot } }
  patterns.lay(framing.space_evenly(bare, 16 * inch, :left), :stepped, 0)
    else panic("16\" is close enough")
}

pub view Welcome() {
  <div class="welcome sign-in">
    <Thumbnail plan={showpiece()}/>
    <h1>"Boards over Joists"</h1>
    <p class="muted">
      if router.segments().first() == "join" {
        "You've been invited to a deck. Sign in, or create an account, to see it."
      } else {
        "The framer places the joists, the finisher lays the boards, and the homeowner approves a deck where every joint lands on something."
      }
    </p>
  </div>
}
