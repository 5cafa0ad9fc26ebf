// The sheets and the cost of the whole mailing.
import fields
import icons { Icon }
import extra/data_table
import ../estimate
import ../mailing/envelopes { Envelope, Tally }
import ../rules/money { pounds }
import ../workspace
import ./out_of_date { OutOfDate }
import ./plan_dialog { PlanDialog }
import ./signed { signed_number }

data EnvelopeRow { size: Text, statements: Int, change: Int, sheets: Int }
EnvelopeRow is fields.Fields

pub view MailingTotals() {
  var is_planning = false
  live overall = workspace.tally?.overall()

  <section class="totals" class.stale={workspace.is_count_stale}>
    <header>
      <h2>"Mailing of {(@overall?.statements else estimate.assumed.customers).with_commas()}"</h2>
      <button class="ghost small" on.click={@is_planning = true}>
        <Icon name={icons.sliders_horizontal}/>"Settings"
      </button>
    </header>
    <dl>
      <div>
        <dt>"Sheets " <OutOfDate is_stale={workspace.is_count_stale}/></dt>
        <dd id="sheets">{@overall?.sheets.with_commas() else "…"}</dd>
      </div>
      <div>
        <dt>"Paper and postage"</dt>
        <dd id="cost">{@overall.map(it => pounds(it.cost)) else "…"}</dd>
      </div>
    </dl>
    <EnvelopeTable/>
  </section>
  if @is_planning { <PlanDialog on.close={@is_planning = false}/> }
}

view EnvelopeTable() {
  live rows = Envelope.all.map(envelope => {
    counted = (workspace.tally else Tally {}).of(envelope)
    EnvelopeRow {
      size: envelope.label,
      statements: counted.statements,
      change: counted.statements - (estimate.approved else Tally {}).of(envelope).statements,
      sheets: counted.sheets,
    }
  })

  live table = data_table.table(@rows, row => row.size, [
    data_table.column("size", "Size", sortable: false),
    data_table.column("statements", "Envelopes", sortable: false),
    data_table.column("change", "Change", sortable: false),
    data_table.column("sheets", "Sheets", sortable: false),
  ])

  <data_table.Table id="envelopes" table={@table} label="Sheets by envelope size" cards={false}>
    view cell(row, field) {
      match field {
        "size" => <b>{row.size}</b>
        _ if workspace.tally is none => "…"
        "statements" => "{row.statements.with_commas()}"
        "change" => if row.change == 0 {
          <span class="muted">"–"</span>
        } else {
          <b>{signed_number(row.change)}</b>
        }
        else => "{row.sheets.with_commas()}"
      }
    }
  </data_table.Table>
}
