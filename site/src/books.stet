// The table of what has become of every dinner.
import fields
import extra/data_table
import ./account { Account, Form }
import ./bin { Bin }
import ./details { AccountBar }
import ./dinner { bedding }
import ./game
import ./scrap { gram }
import ./words

pub data Entry {
  number: Size,
  dinner: Text,
  served: Int,
  food: Int,
  worm: Int,
  compost: Int,
  gas: Int,
  water: Int,
}

pub Entry is fields.Fields

fn Entry.account(self) -> Account {
  Account { food: @food, worm: @worm, compost: @compost, gas: @gas, water: @water }
}

// `served` comes from what went in, and the rest from where it is now, so a reader can check the
// sum.
fn entries_of(kept: Bin) -> List<Entry> {
  List.filled_by(kept.meals.size, number => {
    Account { food, worm, compost, gas, water } = Account(kept.fate_of(number))
    served = kept.scraps.filter(scrap => scrap.meal == number).sum(scrap => scrap.served) / gram
    Entry { number, dinner: kept.meals[number].name, served, food, worm, compost, gas, water }
  })
}

pub view Books() {
  live entries = entries_of(game.bin)
  live columns = [
    data_table.column("dinner", "Dinner"),
    data_table.column("number", "Date"),
    data_table.column("served", "Served", numeric: true),
    data_table.column("shares", "Now", sortable: false, width: 220, has_data: false),
  ] + Form.all.map(form => data_table.column(form.name, form.label, numeric: true))
  live table = data_table.table(
    @entries,
    entry => "{entry.number}",
    @columns,
    default_sort: "-number",
    is_paged: false,
  )

  <section class="panel books" aria-label="The books">
    <h2>"Where every gram went"</h2>
    <Totals entries={@entries}/>
    <data_table.Table table={@table} label="Dinners" style.max-height="480px">
      view cell(entry, field) {
        match field {
          "dinner" => "{entry.dinner}"
          "number" => "{words.date(game.bin.meals.get(entry.number)?.day else 0)}"
          "shares" => <AccountBar account={entry.account()}/>
          else => "{@table.cell_text(entry, field)} g"
        }
      }
    </data_table.Table>
  </section>
}

view Totals(entries: List<Entry>) {
  <p class="totals">
    <span><b>"{entries.sum(entry => entry.served).with_commas()} g"</b> " served"</span>
    for index, form in Form.all key index {
      <span class="sign">
        if index == 0 { " = " } else { " + " }
      </span>
      <span class="term" style.border-color={form.color}>
        <b>"{entries.sum(entry => entry.account().grams(form)).with_commas()} g"</b>
        " {form.name}"
      </span>
    }
  </p>
  <p class="note">
    "Each dinner goes in with {words.grams(bedding)} of paper bedding. What has left in jars is counted too."
  </p>
}
