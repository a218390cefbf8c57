// Every office in the ministry, with its hours.
import fields
import icons { Icon }
import messages { translate }
import extra/data_table
import widgets/dialog
import ../../src/account
import ../../src/offices { Listing }
import ../../src/open_now { Line }
import ../../src/sample
import ./freshness { Freshness }
import ./layout { Shell }
import ./office_management { NewOfficeDialog }
import ./open_line { OpenLine }
import ./timetable { Week }
import ./words { local }

// What the table sorts and searches by. An office is found by its name in either language.
pub data Row { id: Text, name: Text, location: Text, both_names: Text }

pub Row is fields.Fields

view DirectoryScreen() at "/offices" in Shell {
  live listings = await Server.offices.list()
  live report = await Server.open_now.report(none)
  live me = await Server.account.me()
  live watch = freshness.watch(@report.as_of)
  var is_adding = false

  fn load_sample() {
    is_sure = await dialog.confirm(
      translate("Load a sample ministry?"),
      detail: translate(
        "Its offices and their hours are made up, and the public will see them as if they were real."
      ),
      accept: translate("Load the sample"),
    )

    if is_sure { await Server.sample.load() }
  }

  <title>{translate("Offices")}</title>
  <header>
    <hgroup>
      <h1>{translate("Offices")}</h1>
      <p>
        {translate(
          "Each office keeps its own hours, and the ministry's closures apply as well. All times are Riyadh's."
        )}
      </p>
    </hgroup>
    <a class="button" href="/offices/closures">
      <Icon name={icons.calendar_x}/>
      {translate("The ministry's closures")}
    </a>
    if @me?.is_coordinator == true {
      <button class="primary" on.click={@is_adding = true}>
        <Icon name={icons.plus}/>
        {translate("Add an office")}
      </button>
    }
  </header>
  if @me?.is_coordinator == false {
    <OwnOffices offices={@listings.filter(it => it.may_edit_hours)}/>
  }
  if @listings.is_empty() {
    <div class="empty">
      <p>{translate("No offices have been listed yet.")}</p>
      if @me?.is_coordinator == true {
        <button on.click={await load_sample()}>{translate("Load a sample ministry")}</button>
      }
    </div>
  } else {
    <Directory listings={@listings} lines={@report.lines} freshness={@watch.freshness}/>
  }
  if @is_adding { <NewOfficeDialog on.close={@is_adding = false}/> }
}

view OwnOffices(offices: [Listing]) {
  <div class="card own-offices">
    <h2>{translate("Your offices")}</h2>
    if offices.is_empty() {
      <p class="muted">{translate("The coordinator hasn't given you an office yet.")}</p>
    }
    <ul class="list">
      for office in offices {
        <li>
          <div>{local(office.profile.name)}</div>
          if office.schedule is none {
            <span class="badge warning">{translate("Not published")}</span>
          }
          <a class="button" href="/offices/{office.id}/hours">{translate("Change the hours")}</a>
        </li>
      }
    </ul>
  </div>
}

fn row_of(listing: Listing) -> Row {
  name = listing.profile.name
  Row {
    id: listing.id,
    name: local(name),
    location: local(listing.profile.location),
    both_names: "{name.english} {name.arabic}",
  }
}

view Directory(listings: List<Listing>, lines: List<Line>, freshness: Freshness) {
  live columns = [
    data_table.column("name", translate("Office"), cell_class: "wrap", also_shows: [
      "location", "both_names",
    ]),
    data_table.column(
      "ordinary",
      translate("Ordinary hours"),
      cell_class: "hours",
      has_data: false,
    ),
    data_table.column("ramadan", translate("Ramadan hours"), cell_class: "hours", has_data: false),
    data_table.column("eid", translate("Eid al-Fitr closure"), cell_class: "wrap", has_data: false),
    data_table.column(
      "adha",
      translate("Eid al-Adha closure"),
      cell_class: "wrap",
      has_data: false,
    ),
  ]
  live table =
    data_table.table(listings.map(it => row_of(it)), row => row.id, @columns, default_sort: "name")

  <data_table.Search table={@table} label={translate("Search the offices")}/>
  <data_table.Table table={@table} label={translate("Offices")} class="directory">
    view cell(row, field) {
      if listings.first_where(it => it.id == row.id) is some(listing) {
        <Cell listing={listing} lines={lines} freshness={freshness} field={field}/>
      }
    }
  </data_table.Table>
  if @table.page_count > 1 { <data_table.Footer table={@table}/> }
}

view Cell(listing: Listing, lines: [Line], freshness: Freshness, field: Str) {
  if field == "name" {
    <div class="office-name">
      <a class="row-link" href="/offices/{listing.id}">{local(listing.profile.name)}</a>
      if lines.first_where(it => it.id == listing.id) is some(line) {
        <OpenLine line={line} freshness={freshness}/>
      }
      <small class="muted">{local(listing.profile.location)}</small>
    </div>
  } else if listing.schedule is some(schedule) {
    match field {
      "ordinary" => <Week shifts={schedule.ordinary} lists_closed_days={false}/>
      "ramadan" => <Week shifts={schedule.ramadan} lists_closed_days={false}/>
      "adha" => "{timetable.adha_text(schedule.adha)}"
      else => "{timetable.fitr_text(schedule.eid)}"
    }
  } else {
    <span class="muted">{translate("Not published")}</span>
  }
}
