// The table of what has become of every dinner.
import fields
import extra/data_table
import ./account { Account, Form }
import ./details { AccountBar }
import ./dinner { bedding, mass_from }
import ./game
import ./home { Home }
import ./pail { Pail }
import ./scrap { gram }
import ./words

pub data Entry {
  number: Size,
  dinner: Text,
  served: Int,
  food: Int,
  worm: Int,
  compost: Int,
  gas: Int,
  water: Int,
  in_pail: Int,
  thrown_out: Int,
}

pub Entry is fields.Fields

fn Entry.account(self) -> Account {
  Account { food: @food, worm: @worm, compost: @compost, gas: @gas, water: @water }
}

fn Entry.grams(self, field: Str) -> Int {
  match field {
    "served" => @served
    "in_pail" => @in_pail
    "thrown_out" => @thrown_out
    else => @account().grams(Form.from_name(field) else panic("no such column"))
  }
}

// `served` comes from what went in, and the rest from where it is now, so a reader can check the
// sum.
fn entries_of(home: Home) -> List<Entry> {
  kept = home.bin
  unserved = home.house?.pail else Pail()
  List.filled_by(kept.meals.size, number => {
    Account { food, worm, compost, gas, water } = Account(kept.fate_of(number))
    served = kept.scraps.filter(scrap => scrap.meal == number).sum(scrap => scrap.served) / gram
    in_pail = mass_from(number, unserved.waiting) / gram
    thrown_out = mass_from(number, unserved.thrown_out) / gram
    dinner = kept.meals[number].name
    Entry { number, dinner, served, food, worm, compost, gas, water, in_pail, thrown_out }
  })
}

// On a phone there are no headings, so each figure is followed by one of these.
table caption(field: Str) -> Literal {
  "served"  => "served"
  "food"    => "food"
  "worm"    => "worm"
  "compost" => "compost"
  "gas"     => "gas"
  "water"   => "water"
  "in_pail" => "in pail"
  else      => "thrown out"
}

fn columns_of(has_pail: Bool) -> List<data_table.Column> {
  // The pail's two columns only fit if the others are narrower than usual.
  width: data_table.Width? = if has_pail { 92 } else { none }
  var columns: List<data_table.Column> = [
    data_table.column("dinner", "Dinner"),
    data_table.column("number", "Date", width: width),
  ]

  if has_pail {
    columns.push(data_table.column("in_pail", "In the pail", width: 108, numeric: true))
    columns.push(data_table.column("thrown_out", "Thrown out", width: 116, numeric: true))
  }

  columns.push(data_table.column("served", "Served", width: width, numeric: true))
  columns.push(
    data_table.column(
      "shares",
      "Now",
      sortable: false,
      width: if has_pail { 136 } else { 220 },
      has_data: false,
    )
  )
  for form in Form.all {
    room = if has_pail and form == :compost { 104 } else { width }
    columns.push(data_table.column(form.name, form.label, width: room, numeric: true))
  }

  columns
}

pub view Books() {
  live entries = entries_of(game.home)
  live has_pail = game.house is not none
  live columns = columns_of(@has_pail)
  live table = data_table.table(
    @entries,
    entry => "{entry.number}",
    @columns,
    default_sort: "-number",
    is_paged: false,
  )

  <section class="panel books" class.has-pail={@has_pail} aria-label="The books">
    <h2>"Where every gram went"</h2>
    <Totals entries={@entries} has_pail={@has_pail}/>
    <data_table.Table table={@table} label="Dinners" style.max-height="480px">
      view cell(entry, field) {
        match field {
          "dinner" => <span class="name">{entry.dinner}</span>
          "number" => "{words.date(game.bin.meals.get(entry.number)?.day else 0)}"
          "shares" => <AccountBar account={entry.account()}/>
          else => <span class="grams" data-of={caption(field)}>
            "{entry.grams(field).with_commas()} g"
          </span>
        }
      }
    </data_table.Table>
  </section>
}

view Totals(entries: List<Entry>, has_pail: Bool) {
  <p class="totals">
    <span><b>"{entries.sum(entry => entry.served).with_commas()} g"</b> " served"</span>
    for index, form in Form.all key index {
      <span class="sign">
        if index == 0 { " = " } else { " + " }
      </span>
      <span class="term" style.border-color={form.color}>
        <b>"{entries.sum(entry => entry.account().grams(form)).with_commas()} g"</b>
        " {form.name}"
      </span>
    }
  </p>
  if has_pail {
    <p class="totals unserved">
      <span><b>"{entries.sum(entry => entry.in_pail).with_commas()} g"</b> " in the pail"</span>
      <span class="sign">" and "</span>
      <span><b>"{entries.sum(entry => entry.thrown_out).with_commas()} g"</b> " thrown out"</span>
    </p>
  }
  <p class="note">
    if has_pail {
      "Each serving goes in with {words.grams(bedding)} of paper bedding, which counts with its oldest dinner."
    } else {
      "Each dinner goes in with {words.grams(bedding)} of paper bedding."
    }
    " A cure that's tucked in counts as served. What has left in jars is counted too."
  </p>
}
