// The screen that divides the firing's cost, and keeps the past firings.
import editing { Draft }
import icons { Icon }
import locale
import ../rules/piece { Kind }
import ../rules/shares { Share }
import ../rules/studio { Firing }
import ../state/billing { Amount }
import ../state/store
import ./pots
import ./share_table { ShareTable }

pub view Costs() {
  <div class="sheet">
    <header>
      <hgroup>
        <h2>"Who pays what for this {store.load.plan.kind.noun}"</h2>
        <p>"A piece's space is its width × depth × height. {billing.explanation}"</p>
      </hgroup>
      <div class="prices">
        <AmountField
          label="Cost of the firing"
          saved={billing.cost}
          kind={store.load.plan.kind}
          on.save={billing.set_cost(value)}
        />
        <AmountField
          label="Minimum share"
          saved={billing.minimum}
          on.save={billing.set_minimum(value)}
        />
      </div>
    </header>
    if billing.shares.is_empty() {
      <p class="empty">"The kiln is empty, so there's nothing to divide yet."</p>
    } else {
      <ShareBar bill={billing.shares}/>
      <ShareTable
        bill={billing.shares}
        raised={billing.bill.raised}
        currency={store.current.currency}
        label="Shares of this firing"
      />
      <footer>
        <button class="primary" on.click={billing.mark_fired()}>
          <Icon name={icons.flame}/>"Mark as fired"
        </button>
      </footer>
    }
  </div>
  if not store.current.firings.is_empty() { <History firings={store.current.firings}/> }
}

// A draft reads numbers as the person's language writes them, and leaves the refusal to us.
// What's half typed is dropped if `kind` changes, since it was meant for the other one.
view AmountField(label: Str, saved: Amount, kind: Kind? = none, on.save: Amount?) {
  var typed = Draft.of(saved)

  task follow_saved {
    restart on saved, kind

    @typed.set(saved)
  }

  fn save() {
    on.save(@typed.value())
    @typed.set(saved)
  }

  <label class="cost">
    {label}
    <input inputmode="decimal" required value={edit @typed} on.change={save()}/>
  </label>
}

view ShareBar(bill: [Share]) {
  <div class="share-bar" aria-hidden="true">
    for share in bill.sorted_by(share => -share.space) {
      <span class="glaze-{pots.glaze(store.members, share.owner)}" style.flex-grow="{share.space}">
        <b>{share.owner}</b>
      </span>
    }
  </div>
}

view History(firings: [Firing]) {
  <div class="sheet">
    <header>
      <h2>"Past firings"</h2>
      <button on.click={billing.download_history()}>
        <Icon name={icons.download}/>"Download as a spreadsheet"
      </button>
    </header>
    for i, firing in reverse firings key i { <PastFiring firing={firing}/> }
  </div>
}

view PastFiring(firing: Firing) {
  day = locale.date(firing.day)
  currency = store.current.currency_of(firing)
  what = "cone {firing.cone.number}{if firing.kind is some(kind) { " {kind.noun}" } else { "" }}"

  <details name="firing">
    <summary>"{day} · {what} · {billing.money(firing.cost, currency)}"</summary>
    <ShareTable bill={firing.shares} currency={currency} label="Shares of the firing on {day}"/>
    <FiredPieces bill={firing.shares}/>
  </details>
}

view FiredPieces(bill: [Share]) {
  named = by_owner(bill.filter(share => not share.names.is_empty()))

  if named.is_empty() { return }
  <dl class="fired" aria-label="The pieces that were fired">
    for share in named { <dt>{share.owner}</dt><dd>{share.names.join(", ")}</dd> }
  </dl>
}

fn by_owner(take bill: List<Share>) -> List<Share> {
  locale.sort_by(edit bill, share => share.owner)
  bill
}
