// A deck as it's saved.
import calls
import ../share/flaws
import ../share/parts { Part }
import ../share/plan { Plan }
import ../share/prices { PriceList }
import ../share/quotes

pub type DeckName = Text
  where not it.is_blank() and it.char_count() <= 80, "Enter a name of up to 80 characters."

// The id of whoever has each part. Nobody has two.
pub data Crew { framer: Text? = none, finisher: Text? = none, homeowner: Text? = none }
  where (framer is none or (framer != finisher and framer != homeowner))
    and (finisher is none or finisher != homeowner)

pub data Invitation { part: Part, code: Text, expires: Moment }

pub data Deck {
  name: DeckName,
  builder_id: Text,
  crew: Crew,
  plan: Plan,
  revision: Int = 1,  // It goes up with each change to the plan.
  approved_at: Moment? = none,
  approval_count: Int = 0,  // It goes up with each approval, and stays when that ends.
  invitations: List<Invitation> = [],
  prices: PriceList = PriceList {},
  prices_version: Int = 0,      // It goes up with each change to the price list.
  approved_total: Int? = none,  // It's none if the approval covers no price.
} where if approved_at is none { approved_total is none } else { crew.homeowner is not none }

pub fn Crew.holder(self, part: Part) -> Text? {
  match part {
    :framer => @framer
    :finisher => @finisher
    :homeowner => @homeowner
  }
}

pub fn Crew.with_holder(self, part: Part, take user_id: Text?) -> Crew {
  match part {
    :framer => Crew { ..self, framer: user_id }
    :finisher => Crew { ..self, finisher: user_id }
    :homeowner => Crew { ..self, homeowner: user_id }
  }
}

pub fn Crew.part_of(self, user_id: Str) -> Part? {
  if @framer == user_id { return :framer }
  if @finisher == user_id { return :finisher }
  if @homeowner == user_id { return :homeowner }
  none
}

pub fn Deck.includes(self, user_id: Str) -> Bool {
  @builder_id == user_id or @crew.part_of(user_id) is not none
}

pub fn Deck.open_invitation(self, part: Part, now: Moment) -> Invitation? {
  @invitations.first_where(it => it.part == part and now < it.expires)
}

pub fn Deck.end_approval(edit self) {
  @approved_total = none
  @approved_at = none
}

pub fn Deck.vacate(edit self, part: Part) {
  if part is :homeowner { @end_approval() }
  @crew = @crew.with_holder(part, none)
}

// Every change to a plan goes through here.
pub fn Deck.revise(edit self, take plan: Plan) {
  claim if succeeds { @plan == old plan } else { identical(self, old self) }
  claim if @plan == old @plan { @approved_at == old @approved_at } else { @approved_at is none }

  if plan == @plan { return }
  if flaws.first_flaw(plan) is some(flaw) { fail calls.invalid(flaw.explanation()) }
  @plan = plan
  @revision += 1
  @end_approval()
}

// Every change to a price list goes through here.
pub fn Deck.reprice(edit self, take prices: PriceList) {
  if prices == @prices { return }
  @prices = prices
  @prices_version += 1
  if not quotes.is_covered(@plan, @prices, @approved_total) { @end_approval() }
}
