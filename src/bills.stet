// Adds up a month's usage, and divides the bill in proportion to it.
import big { Integer, Nat }
import time { Date }
import ./markers { Grant }
import ./money { Amount, Money }
import ./timeline { Timeline }
import ./usage { Share }

// One share's use in a month. `byte_days` is for the whole holding, before it's divided.
pub data Use { share: Share, first: Date, last: Date, days: Int, byte_days: i128 }
  where byte_days >= 0 and days >= 1

pub data Line { use: Use, charge: Money }

pub type Bill {
  pub readonly amount: Amount,
  pub readonly lines: List<Line>,  // each payer's are together, and the unclaimed ones are last
  pub readonly unused: Money,      // the whole amount if nothing was stored, and otherwise 0
}
  // The charges and the unclaimed share add up to the bill.
  claim @lines.sum(line => line.charge.units) + @unused.units == @amount.units

pub fn Bill.new(amount: Amount, timeline: Timeline) -> Bill {
  claim result.amount == amount
  claim every line in result.lines { line.charge >= 0 }

  uses = uses_in(timeline).sorted_by(use => order(use.share))
  scale = common_scale(uses)
  charges = money.divide(amount, uses.map(use => use.weight(scale)))
    else return Bill { amount, lines: uses.map(use => Line { use, charge: 0.00 }), unused: amount }

  var lines = List<Line>()
  for at, charge in charges { lines.push(Line { use: uses[at], charge }) }
  Bill { amount, lines, unused: 0.00 }
}

pub fn Bill.grants(self) -> List<Grant> {
  Set.of(@lines.filter_map(line => line.use.share.payer.grant_name())).keys()
}

// With no grant, this returns the unclaimed lines.
pub fn Bill.lines_of(self, grant: Grant?) -> List<Line> {
  @lines.filter(line => line.use.share.payer.grant_name() == grant)
}

fn uses_in(timeline: Timeline) -> List<Use> {
  var uses = Map<Share, Use>()
  for day in timeline.days() {
    for held in timeline.usage_on(day) {
      edit use = uses.get_or_insert_by(held.share, () => {
        Use { share: held.share, first: day, last: day, days: 1, byte_days: 0 }
      })

      // Two holdings in one place can give a project the same share of each.
      if use.last != day { use.days += 1 }
      use.last = day
      use.byte_days += held.bytes
    }
  }

  uses.values()
}

// Lines that are together have a total that depends only on what they used, and not on how it's
// itemized (see `money.divide`). That matters for a grant, a project and a project's estimates.
fn order(share: Share) -> (Bool, Str, Str, Int, Str, Int) {
  (is_unclaimed, grant) = match share.payer {
    :grant(name) => (false, name[..])
    :unclaimed(_) => (true, "")
  }

  (is_unclaimed, grant, share.project else "", Int(share.basis), share.place, share.sharers)
}

// Byte-days are multiplied by this, so that dividing them among sharers needs no rounding.
fn common_scale(uses: [Use]) -> Nat {
  var scale = natural(1)
  for sharers in Set.of(uses.map(use => use.share.sharers)) { scale = scale.mul(natural(sharers)) }
  scale
}

fn Use.weight(self, scale: Nat) -> Nat {
  part = scale.div_rem(natural(@share.sharers)) else panic("a holding has a sharer")
  natural(@byte_days).mul(part.quotient)
}

fn natural(number: i128) -> Nat {
  require number >= 0

  Integer.from_i128(number).magnitude
}
