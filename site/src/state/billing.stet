// What the page does about money: the cost, the minimum share, and the record of who owed what.
import browser
import csv
import locale
import widgets/dialog
import widgets/toasts
import ../rules/members { known_spelling }
import ../rules/shares { Bill, Cents }
import ../rules/studio { Currency, Outdated, Studio }
import ./store

pub type Amount = Decimal(2) where 0 <= it <= 100_000

pub live bill = store.current.bill()
pub live shares = @bill.shares
pub live cost = Amount.units(store.current.cost)
pub live minimum = Amount.units(store.current.minimum)
pub live explanation = explain(@bill, store.current.minimum, store.current.currency)

fn explain(divided: Bill, least: Cents, currency: Currency) -> Text {
  rounding = "Spare cents go to the shares that were rounded down the most."
  if least == 0 { return rounding }

  amount = money(least, currency)
  if divided.is_split_evenly {
    "The cost is too low for everyone to pay the minimum of {amount}, so it's split evenly. Spare cents go to those who take the most space."
  } else {
    "Anyone whose part is under the minimum of {amount} pays that instead, and the others divide what's left. {rounding}"
  }
}

pub fn money(cents: Int, currency: Currency) -> Text { locale.money_minor(cents, currency.code()) }

pub fn set_cost(typed: Amount?) {
  amount = typed else return refuse("A cost")
  kind = store.load.plan.kind
  store.change(studio => studio.set_cost(kind, amount.units))
}

pub fn set_minimum(typed: Amount?) {
  amount = typed else return refuse("A minimum share")
  store.change(studio => studio.set_minimum(amount.units))
}

fn refuse(what: Str) {
  toasts.show("{what} is a number from 0 to 100,000, with at most two decimals.", kind: :warning)
}

pub action mark_fired() {
  skip if running

  agreed = copy store.current
  pieces = agreed.load.plan.pots.size.with_noun("piece", "pieces")
  total = money(agreed.cost, agreed.currency)
  var detail = "This records the shares of {total}, and clears {pieces} out of the kiln."
  going_out = agreed.load.plan.pots.count(pot => pot.piece.goes_out())
  if going_out > 0 {
    detail.add(" {going_out.with_noun("goes", "go")} out for glazing.")
  }

  question = "Mark this {agreed.load.plan.kind.noun} as fired?"
  if not await dialog.confirm(question, detail: detail, accept: "It's fired") { return }

  // This is compared inside the change, which sees the newest save even if this tab hasn't yet.
  day = store.today
  store.change(studio => {
    if studio != agreed { fail Outdated {} }
    studio.fire(day)
  }) catch _ {
    return toasts.show(
      "The load was changed in another tab, so look it over again.",
      kind: :warning,
    )
  }

  store.report("The firing is recorded, and the kiln is empty.", kind: :success)
}

pub fn download_history() {
  Files.download(File(["\u{feff}{spreadsheet(store.current, store.members)}"], "kiln-firings.csv"))
}

fn spreadsheet(records: Studio, members: [Text]) -> Text {
  var writer =
    csv.Writer.for_people(',', [:general, :words, :words, :general, :general, :words, :words])
  writer.write_row(["Date", "Firing", "Member", "Pieces", "Share", "Currency", "Kind"])
  for firing in records.firings {
    for share in firing.shares {
      amount = "{share.cents / 100}.{(share.cents % 100).zero_pad(2)}"
      writer.write_row([
        "{firing.day}",
        "Cone {firing.cone.number}",
        known_spelling(share.owner, members),
        "{share.pieces}",
        amount,
        records.currency_of(firing).code(),
        firing.kind?.label else "",
      ])
    }
  }

  writer.take_text()
}
