// The records behind the figures: every selected pair, and every increase that was left out.
import extra/data_table { Query, column }
import widgets/list_keys
import widgets/tabs
import ../calendar { days_in_month, month_name }
import ../facility { Facility, Group }
import ../figures { dollars, signed_dollars }
import ../listing { income_of, left_out_rows, month_story, pair_rows, situation, stretches, who }
import ../study { LeftOut, Pair, Side }

type Listing = pairs | left_out

const first_page = Query { page_size: 10 }

pub view Records(facility: Facility, pairs: [Pair], left_out: [LeftOut]) {
  var listing = Listing.pairs

  // These are kept here, since a table is removed while the other tab is open.
  var pair_query = first_page
  var left_out_query = first_page

  <section class="panel figure records">
    <hgroup>
      <h2>"The records"</h2>
      <p>"Every selected increase, with its comparison beneath it"</p>
    </hgroup>
    <tabs.Tabs
      id="records"
      aria-label="Records"
      items={Listing.all}
      selected={@listing}
      on.select={@listing = value}
    >
      view label(tab) {
        match tab {
          :pairs => "Pairs ({pairs.size.with_commas()})"
          :left_out => "Left out ({left_out.size.with_commas()})"
        }
      }
    </tabs.Tabs>
    <tabs.Panel id="records" class="stack">
      match @listing {
        :pairs => <PairTable facility={facility} pairs={pairs} query={edit @pair_query}/>
        :left_out => <LeftOutTable
          facility={facility}
          left_out={left_out}
          query={edit @left_out_query}
        />
      }
    </tabs.Panel>
  </section>
}

const pair_columns = [
  column("date", "Pair, by date"),
  column("months", "Month by month, and income", sortable: false, has_data: false),
  column("percent", "Increase", numeric: true),
  column("gain", "Gain", numeric: true),
]

view PairTable(facility: Facility, pairs: [Pair], edit query: Query) {
  live rows = pair_rows(pairs)
  live table = data_table.table(
    @rows,
    row => "{row.position}",
    pair_columns,
    @query,
    default_sort: "-date",
    on.query: @query = value,
  )

  <p class="key">
    <span><i class="raised same"></i><i class="unchanged same"></i>"The same tenant"</span>
    <span><i class="vacant"></i>"Empty"</span>
    <span><i class="raised later"></i><i class="unchanged later"></i>"A later tenant"</span>
  </p>
  <data_table.Table table={@table} label="Pairs" empty="No pairs are selected." class="in-pane">
    view cell(row, field) {
      pair = pairs[row.position]
      match field {
        "date" => <div class="sides">
          <Tenant facility={facility} side={pair.raised} group={:raised}/>
          <Tenant facility={facility} side={pair.unchanged} group={:unchanged}/>
        </div>
        "months" => <div class="sides">
          <Strip facility={facility} side={pair.raised} group={:raised}/>
          <Strip facility={facility} side={pair.unchanged} group={:unchanged}/>
        </div>
        "percent" => "{row.percent}%"
        else => <strong class="gain {if row.gain < 0 { "verdict-lost" } else { "verdict-paid" }}">
          {signed_dollars(F64(row.gain))}
        </strong>
      }
    }
  </data_table.Table>
  <data_table.Footer table={@table}/>
}

view Tenant(facility: Facility, side: Side, group: Group) {
  <div class="tenant {group.name}">
    <span>{who(facility, side.case)}</span>
    <small>{situation(side.case)}</small>
  </div>
}

// Each month is a box, which is filled for the parts of it when the unit was rented. Tab stops at
// the first box, and the arrow keys go on from there.
view Strip(facility: Facility, side: Side, group: Group) {
  fn box_id(after: Size) -> HtmlName { "month-{side.case.unit}-{side.case.tenancy}-{after}" }

  <div class="strip {group.name}">
    for after in 0..side.months.size {
      parts = stretches(facility, side.case, after)
      story = month_story(side, after, parts)
      <span
        id={box_id(after)}
        class="vacant"
        role="img"
        tabindex={if after == 0 { 0 } else { -1 }}
        aria-label={story}
        data-tip={story}
        on.keydown={
          if event.alt or event.meta { return }
          move = list_keys.move_for(event.key, :row) else return
          next = list_keys.item_after(move, after, side.months.size, :stop, _ => true) else return
          event.prevent_default()
          Window.focus(box_id(next))
        }
      >
        for i, part in parts key i {
          <i
            class={part.occupant.name}
            style.width="{100.0 * F64(part.days) / F64(days_in_month)}%"
          ></i>
        }
      </span>
    }
    <span class="earned">{dollars(F64(income_of(side)))}</span>
  </div>
}

const left_out_columns = [
  column("tenant", "Tenant"),
  column("start", "Date"),
  column("stay", "Months in", numeric: true),
  column("percent", "Increase", numeric: true),
  column("reason", "Why it's left out"),
]

view LeftOutTable(facility: Facility, left_out: [LeftOut], edit query: Query) {
  live rows = left_out_rows(facility, left_out)
  live table = data_table.table(
    @rows,
    row => "{row.position}",
    left_out_columns,
    @query,
    default_sort: "start",
    on.query: @query = value,
  )

  <data_table.Table
    table={@table}
    label="Increases left out"
    empty="None of these were left out."
    class="in-pane"
  >
    view cell(row, field) {
      match field {
        "start" => "{month_name(row.start)}"
        "percent" => "{row.percent}%"
        else => "{@table.cell_text(row, field)}"
      }
    }
  </data_table.Table>
  <data_table.Footer table={@table}/>
}
