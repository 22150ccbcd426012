// The table of what has become of every dinner.
import fields
import extra/data_table
import ./account { Account, Form }
import ./details { AccountBar }
import ./dinner { bedding, mass_from }
import ./game
import ./home { Home }
import ./pail { Pail }
import ./scrap { gram }
import ./words

// One dinner's figures, in grams.
pub data Row {
  meal: Size,
  name: Text,
  day: Size,
  in_pail: Int,
  thrown_out: Int,
  served: Int,
  now: Account,
}

pub Row is fields.Fields

// `served` comes from what went in, and `now` from where it has got to, so a reader can check the
// sum.
fn rows_of(home: Home) -> List<Row> {
  kept = home.bin
  unserved = home.house?.pail else Pail()
  List.filled_by(kept.meals.size, meal => Row {
    meal,
    name: kept.meals[meal].name,
    day: kept.meals[meal].day,
    in_pail: mass_from(meal, unserved.waiting) / gram,
    thrown_out: mass_from(meal, unserved.thrown_out) / gram,
    served: kept.scraps.filter(scrap => scrap.meal == meal).sum(scrap => scrap.served) / gram,
    now: Account(kept.fate_of(meal)),
  })
}

type Width = absent | auto | px(data_table.Width)

// The columns, from left to right. `field` is the part of a Row that one shows and sorts by. On a
// phone there are no headings, so each figure is followed by its `caption`. The pail's two columns
// only fit if a house has the others narrower than free play does.
table Column | field: Str | heading: Str | caption: Literal | in_free_play: Width
    | in_house: Width {
  dinner     | "name"        | "Dinner"      | ""           | :auto    | :auto
  date       | "day"         | "Date"        | ""           | :auto    | :px(92)
  in_pail    | "in_pail"     | "In the pail" | "in pail"    | :absent  | :px(108)
  thrown_out | "thrown_out"  | "Thrown out"  | "thrown out" | :absent  | :px(116)
  served     | "served"      | "Served"      | "served"     | :auto    | :px(92)
  now        | "now"         | "Now"         | ""           | :px(220) | :px(136)
  food       | "now.food"    | "Food"        | "food"       | :auto    | :px(92)
  worm       | "now.worm"    | "Worm"        | "worm"       | :auto    | :px(92)
  compost    | "now.compost" | "Compost"     | "compost"    | :auto    | :px(104)
  gas        | "now.gas"     | "Gas"         | "gas"        | :auto    | :px(92)
  water      | "now.water"   | "Water"       | "water"      | :auto    | :px(92)
}

// The data table knows a column only by its field.
fn column_for(field: Str) -> Column {
  Column.all.first_where(column => column.field == field) else panic("no such column")
}

fn columns_of(has_pail: Bool) -> List<data_table.Column> {
  Column.all.filter_map(column => {
    width: data_table.Width? = match if has_pail { column.in_house } else { column.in_free_play } {
      :absent => return none
      :auto => none
      :px(pixels) => pixels
    }

    // The bar has no one figure to sort by.
    is_bar = column == :now
    some(
      data_table.column(
        column.field,
        column.heading,
        sortable: not is_bar,
        width: width,
        cell_class: "column-{column.name}",
        has_data: not is_bar,
      )
    )
  })
}

fn Row.grams(self, column: Column) -> Int {
  match column {
    :in_pail => @in_pail
    :thrown_out => @thrown_out
    :served => @served
    :food => @now.food
    :worm => @now.worm
    :compost => @now.compost
    :gas => @now.gas
    :water => @now.water
    :dinner | :date | :now => panic("this column has no figure")
  }
}

pub view Books() {
  live rows = rows_of(game.home)
  live has_pail = game.house is not none
  live columns = columns_of(@has_pail)
  live table = data_table.table(
    @rows,
    row => "{row.meal}",
    @columns,
    default_sort: "-{Column.date.field}",
    is_paged: false,
  )

  <section class="panel books" class.has-pail={@has_pail} aria-label="The books">
    <h2>"Where every gram went"</h2>
    <Totals rows={@rows} has_pail={@has_pail}/>
    <data_table.Table table={@table} label="Dinners" style.max-height="480px">
      view header(index, shown) {
        <data_table.Header table={@table} index={index} column={shown} class={shown.cell_class}/>
      }

      view cell(row, field) {
        column = column_for(field)
        match column {
          :dinner => <span class="name">{row.name}</span>
          :date => "{words.date(row.day)}"
          :now => <AccountBar account={row.now}/>
          else => <span class="grams" data-of={column.caption}>
            "{row.grams(column).with_commas()} g"
          </span>
        }
      }
    </data_table.Table>
  </section>
}

view Totals(rows: List<Row>, has_pail: Bool) {
  <p class="totals">
    <span><b>"{rows.sum(row => row.served).with_commas()} g"</b> " served"</span>
    for index, form in Form.all key index {
      <span class="sign">
        if index == 0 { " = " } else { " + " }
      </span>
      <span class="term" style.border-color={form.color}>
        <b>"{rows.sum(row => row.now.grams(form)).with_commas()} g"</b>
        " {form.name}"
      </span>
    }
  </p>
  if has_pail {
    <p class="totals unserved">
      <span><b>"{rows.sum(row => row.in_pail).with_commas()} g"</b> " in the pail"</span>
      <span class="sign">" and "</span>
      <span><b>"{rows.sum(row => row.thrown_out).with_commas()} g"</b> " thrown out"</span>
    </p>
  }
  <p class="note">
    if has_pail {
      "Each serving goes in with {words.grams(bedding)} of paper bedding, which counts with its oldest dinner."
    } else {
      "Each dinner goes in with {words.grams(bedding)} of paper bedding."
    }
    " A cure that's tucked in counts as served. What has left in jars is counted too."
  </p>
}
