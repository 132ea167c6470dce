// The matrix of who is qualified for what.
import icons { Icon }
import locale
import extra/data_table
import ../../src/account
import ../../src/skills { Matrix, SkillRow }
import ../../src/stations { RatedStation }
import ./layout { Shell }
import ./person_link { PersonLink }
import ./skill_dialog { SkillDialog }
import ./standing { BothDates, StandingBadge }

view SkillsScreen() at "/qualifications" in Shell {
  live matrix = await Server.skills.matrix()
  live me = await Server.account.me()
  live table = data_table.table(
    @matrix.people,
    person => person.id,
    columns(@matrix),
    default_sort: "name",
    is_paged: false,
  )
  var opened: (Text, RatedStation)? = none

  <title>"Qualifications"</title>
  <header>
    <hgroup>
      <h1>"Qualifications"</h1>
      <p>"Each one lapses unless a turn at its station is marked as worked in time."</p>
    </hgroup>
    <div><data_table.Search table={@table}/></div>
    if @me.is_supervisor { <a class="button" href="/people">"Invite people"</a> }
  </header>
  <Totals matrix={@matrix}/>
  <data_table.Table table={@table} label="Qualifications" class="pin-first" cards={false}>
    view cell(person, field) {
      if @matrix.stations.first_where(it => it.id == field) is some(station) {
        <SkillCell
          person={person}
          station={station}
          may_change={@me.is_supervisor}
          on.open={@opened = (person.id, station)}
        />
      } else {
        <PersonLink id={person.id} name={person.name}/>
      }
    }
  </data_table.Table>
  if @opened is some((id, station))
      and @matrix.people.first_where(it => it.id == id) is some(person) {
    <SkillDialog person={person} station={station} today={@matrix.today} on.close={@opened = none}/>
  }
}

fn columns(matrix: Matrix) -> List<data_table.Column> {
  var all: List<data_table.Column> = [data_table.column("name", "Person", width: 180)]
  for station in matrix.stations {
    all.push(data_table.column(station.id, station.name, width: 140, has_data: false))
  }

  all
}

view Totals(matrix: Matrix) {
  live all = matrix.people.flat_map(person => person.skills)
  live good = @all.filter(skill => skill.standing is not :lapsed)
  live thinly_covered = matrix.stations
    .filter(station => @good.count(skill => skill.station_id == station.id) < 2)
    .map(station => station.name)

  <dl class="stats">
    <div><dt>"Current"</dt><dd>"{@good.size}"</dd></div>
    <div>
      <dt>"About to lapse"</dt>
      <dd>"{@good.count(skill => skill.standing is :lapsing(_) | :no_chance_left)}"</dd>
    </div>
    <div><dt>"Lapsed"</dt><dd>"{@all.size - @good.size}"</dd></div>
  </dl>
  if not @thinly_covered.is_empty() {
    <p class="alert warning">
      "A station takes two qualified people to cover all day. "
      "Sign more off for {locale.list(@thinly_covered)}."
    </p>
  }
}

view SkillCell(person: SkillRow, station: RatedStation, may_change: Bool, on.open) {
  live skill = person.skills.first_where(it => it.station_id == station.id)

  if may_change {
    <button
      class="ghost small skill"
      aria-label="{person.name} at {station.name}"
      on.click={on.open()}
    >
      if @skill is some(skill) {
        <StandingBadge skill={skill}/>
      } else {
        <Icon name={icons.plus}/>
      }
    </button>
  } else if @skill is some(skill) {
    <StandingBadge skill={skill}/>
  } else {
    <span class="muted">"–"</span>
  }
  if @skill is some(skill) { <BothDates skill={skill}/> }
}
