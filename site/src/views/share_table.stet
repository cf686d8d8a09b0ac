// Each member's share of a firing, as a table.
import fields
import extra/data_table
import ../rules/shares { Share }
import ../rules/studio { Currency }
import ../state/billing
import ../state/store
import ./pots

data Line { member: Text, pieces: Int, space: Int, percent: F64, cents: Int }
Line is fields.Fields

// A backup's past bill can have any space and count of pieces, so their sums may not fit an Int.
fn total_space(bill: [Share]) -> i128 { bill.sum(share => i128(share.space)) }

fn total_pieces(bill: [Share]) -> Text {
  count = bill.sum(share => i128(share.pieces))
  "{count.text().with_commas()} {if count == 1 { "piece" } else { "pieces" }}"
}

fn lines(bill: [Share]) -> List<Line> {
  whole = total_space(bill)
  bill.map(share => Line {
    member: share.owner,
    pieces: share.pieces,
    space: share.space,
    percent: 100.0 * F64(share.space) / F64(whole),
    cents: share.cents,
  })
}

pub view ShareTable(bill: List<Share>, currency: Currency, label: Str, raised: List<Text> = []) {
  live columns = [
    data_table.column("member", "Member"),
    data_table.column("pieces", "Pieces", numeric: true),
    data_table.column("space", "Space", numeric: true),
    data_table.column("percent", "Part", numeric: true),
    data_table.column("cents", "Share", numeric: true),
  ]
  live table = data_table.table(
    lines(bill),
    line => line.member,
    @columns,
    default_sort: "member",
    is_paged: false,
  )

  <div class="shares">
    <data_table.Table table={@table} label={label} cards={false}>
      view cell(line, field) {
        match field {
          "member" => <span class="member"><pots.Swatch owner={line.member}/>{line.member}</span>
          "space" => "{store.units.volume(line.space)}"
          "percent" => "{line.percent.to_fixed(1)}%"
          "cents" => {
            if raised.has(line.member) { <span class="badge">"minimum"</span> " " }
            <strong>{billing.money(line.cents, currency)}</strong>
          }
          else => "{line.pieces}"
        }
      }
    </data_table.Table>
    <p class="total">
      "{total_pieces(bill)}, taking {store.units.volume(total_space(bill))} "
      <strong>"Total {billing.money(bill.sum(share => share.cents), currency)}"</strong>
    </p>
  </div>
}
