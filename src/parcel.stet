// A parcel on its way. Its deal is private to this module, which keeps the recipient and the
// shortest chain secret until the parcel is delivered.
import server/store
import ./chains { is_shortest }
import ./deal { Deal }
import ./description { Description }
import ./firm { Firm, PersonId }
import ./game { ChainLength, Round }
import ./traffic { Hold, Traffic }

pub data Stop { person: PersonId, arrived: Round, hold: Hold }

// The first round in which the parcel may leave this stop.
pub fn Stop.ready_round(self) -> Int { @arrived + @hold + 1 }

pub type Parcel {
  deal: Deal,
  pub readonly route: List<Stop>,       // everyone who has held it, from first to last
  pub readonly next: PersonId? = none,  // whom its player has addressed it to
} where route.size >= 1

pub Parcel is store.Row
pub Parcel is Equal

// However busy its first holder is, they don't sit on it, so that rivals start alike.
pub fn Parcel.new(deal: Deal, round: Round) -> Parcel {
  claim result.deal == deal and result.next is none
  claim result.route == [Stop { person: deal.chain[0], arrived: round, hold: 0 }]

  Parcel { deal, route: [Stop { person: deal.chain[0], arrived: round, hold: 0 }] }
}

// The code and its claims both call the next few, so only their own claims would notice a mistake.
pub fn Parcel.stop(self) -> Stop {
  claim @route.last() == result

  @route[@route.size - 1]
}

pub fn Parcel.holder(self) -> PersonId {
  claim @route.last()?.person == result

  @stop().person
}

pub fn Parcel.is_delivered(self) -> Bool {
  claim result == (@route.last()?.person == @deal.chain.last())

  @holder() == @deal.recipient()
}

pub fn Parcel.shortest_length(self) -> Int {
  claim result + 1 == @deal.chain.size

  @deal.chain.size - 1
}

pub fn Parcel.description(self) -> Description { @deal.description }
pub fn Parcel.handoffs(self) -> Int { @route.size - 1 }

pub fn Parcel.revealed_chain(self) -> List<PersonId>? {
  claim result == if @route.last()?.person == @deal.chain.last() { some(@deal.chain) } else { none }

  if @is_delivered() { @deal.chain } else { none }
}

// The two are alike but for what's secret until delivery: who the recipient is, and the chain.
pub spec fn Parcel.looks_like(self, other: Parcel) -> Bool {
  @route == other.route
    and @next == other.next
    and @deal.description == other.deal.description
    and @deal.chain.size == other.deal.chain.size
    and (@deal.chain == other.deal.chain or not (@is_delivered() or other.is_delivered()))
}

pub type Refusal = already_delivered | not_acquainted

// Chooses who gets the parcel next, in place of any earlier choice. With none, it stays put.
pub fn Parcel.address(edit self, firm: Firm, to: PersonId?) {
  claim succeeds
    == (not (old self).is_delivered()
      and if to is some(id) { firm.knows((old self).holder(), id) } else { true })

  claim @next == if succeeds { to } else { old @next }
  claim @route == old @route and @deal == old @deal

  if @is_delivered() { fail Refusal.already_delivered }
  if to is some(id) and not firm.are_acquainted(@holder(), id) { fail Refusal.not_acquainted }
  @next = to
}

// Hands the parcel on in this mail round, if it's addressed and its holder is ready. Returns
// whether it moved.
pub fn Parcel.carry(edit self, firm: Firm, traffic: Traffic, round: Round) -> Bool {
  spec was = (old self).stop()
  claim result == (old @next is not none and round > was.arrived + was.hold)
  claim if result {
    @route == old @route + [@stop()]
      and old @next == some(@holder())
      and @stop().arrived == round
      and @stop().hold == traffic.hold(firm, @holder())
      and @next is none
  } else {
    self == old self
  }

  claim @deal == old @deal

  to = @next else return false
  if round < @stop().ready_round() { return false }

  @route.push(Stop { person: to, arrived: round, hold: traffic.hold(firm, to) })
  @next = none
  true
}

// ## Checks for the store's rules

pub fn Parcel.is_well_addressed(self, firm: Firm) -> Bool {
  if @next is some(to) { not @is_delivered() and firm.are_acquainted(@holder(), to) } else { true }
}

// It was fairly dealt in this round, and its first holder is ready to pass it on.
pub fn Parcel.starts_fairly(self, firm: Firm, length: ChainLength, round: Round) -> Bool {
  claim result
    == (@deal.is_fair(firm, length)
      and @route == [Stop { person: @deal.chain[0], arrived: round, hold: 0 }]
      and @next is none)

  // So the hints that its player is given fit the recipient, and nobody else.
  claim if result { @description().singles_out(firm, @deal.chain[length]) }

  is_shortest(firm, @deal.chain, length)
    and @deal.description.singles_out(firm, @deal.chain[length])
    and @route == [Stop { person: @deal.chain[0], arrived: round, hold: 0 }]
    and @next is none
}

pub fn Parcel.has_stayed(self, before: Parcel) -> Bool {
  @deal == before.deal and @route == before.route
}

// It made just one handoff, in this round, to the person chosen, and no sooner than allowed.
pub fn Parcel.was_handed_on(self, before: Parcel, round: Int) -> Bool {
  @deal == before.deal
    and @route[..@route.size - 1] == before.route
    and before.next == @holder()
    and @next is none
    and @stop().arrived == round
    and round > before.stop().arrived + before.stop().hold
}
