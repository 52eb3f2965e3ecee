// Every rival, with what became of each of its matches.
import fields
import extra/data_table { column }
import ../navigation
import ../parts/standing { StandingBadge }
import ../rules/coverage { Chance, Look, Standing, chances_of }
import ../state

data Row {
  robot: Text,
  standing: Standing,
  made: Int,
  target: Int,
  booked: Int,
  left: Int,
  opinions: Int,
  observers: Text,
}

Row is fields.Fields

live rows = state.coverages.map(it => Row {
  robot: it.robot,
  standing: it.standing,
  made: it.made,
  target: it.target,
  booked: it.booked,
  left: it.remaining,
  opinions: it.observers.size,
  observers: it.observers.map(id => state.roster.name_of(id)).join(", "),
})

pub view Robots() {
  live standings =
    Standing.all.map(it => data_table.FilterOption { value: it.name, label: it.label })
  live columns = [
    column("robot", "Robot", width: 90),
    column(
      "standing",
      "Standing",
      options: @standings,
      width: 140,
      cell_class: "card-top",
      searchable: false,
    ),
    column("matches", "Its matches", width: 255, cell_class: "wrap", has_data: false),
    column("made", "Seen", width: 88, searchable: false),
    column("target", "Target", width: 88, searchable: false),
    column("booked", "Booked", width: 88, cell_class: "wide-only", searchable: false),
    column("left", "Left", width: 88, cell_class: "wide-only", searchable: false),
    column("opinions", "Opinions", width: 105, cell_class: "wide-only", searchable: false),
    column("observers", "Seen by", cell_class: "wrap"),
  ]
  live table =
    data_table.table(@rows, row => row.robot, @columns, default_sort: "standing", is_paged: false)

  <section class="panel robots">
    <div class="row">
      <data_table.Search table={@table} label="Find a robot or a scout"/>
      <data_table.Filter table={@table} field="standing"/>
      <ul class="look-key end">
        for look in Look.all {
          <li><i class="look" data-look={look.name}></i>{look.label}</li>
        }
      </ul>
    </div>
    <data_table.Table table={@table} label="Rival robots">
      view cell(row, field) {
        match field {
          "robot" => <button class="link robot-link" on.click={navigation.open_robot(row.robot)}>
            {row.robot}
          </button>
          "standing" => <StandingBadge standing={row.standing}/>
          "matches" => <Timeline chances={chances_of(state.roster, row.robot)}/>
          "opinions" => <span class.lone={row.opinions == 1}>"{row.opinions}"</span>
          else => "{@table.cell_text(row, field)}"
        }
      }
    </data_table.Table>
  </section>
}

view Timeline(chances: [Chance]) {
  <span class="timeline">
    for chance in chances {
      scout = chance.scout.map(id => ", {state.roster.name_of(id)}") else ""
      text = "Q{chance.number}: {chance.look.label}{scout}"
      <i class="look" role="img" data-look={chance.look.name} aria-label={text} data-tip={text}></i>
    }
  </span>
}
