// The index at the back of the atlas: every place, in a table to search and sort.
import fields
import icons { Icon }
import extra/data_table { column }
import widgets/dialog
import ../rules/atlas { Atlas }
import ../rules/sheet { Year }
import ../state/calendar
import ../state/selection

data Entry { index: Size, name: Text, kind: Text, country: Text, changes: Int, stranded: Int }
Entry is fields.Fields

fn entries(atlas: Atlas, year: Year) -> List<Entry> {
  List.filled_by(atlas.places.size, index => {
    place = atlas.places[index]
    Entry {
      index,
      name: place.name,
      kind: place.kind.name,
      country: place.story.standing_in(year).country.title,
      changes: place.story.changes_of_country(),
      stranded: place.story.years_stranded(),
    }
  })
}

pub view IndexButton(atlas: Atlas) {
  var is_open = false

  <button
    class="link"
    on.click={
      calendar.pause()
      @is_open = true
    }
  >
    "Index"
  </button>
  if @is_open {
    <Gazetteer
      atlas={atlas}
      year={calendar.year}
      on.pick={
        @is_open = false
        selection.visit(atlas, :place(value))
      }
      on.close={@is_open = false}
    />
  }
}

view Gazetteer(atlas: Atlas, year: Year, on.pick: Size, on.close) {
  live columns = [
    column("name", "Name"),
    column("kind", "Kind", width: 90),
    column("country", "Country in {year}", width: 170),
    column("changes", "Changes of country", width: 190, numeric: true, searchable: false),
    column("stranded", "Years stranded", numeric: true, searchable: false),
  ]
  live table = data_table.table(
    entries(atlas, year),
    entry => entry.name,
    @columns,
    default_sort: "name",
    is_paged: false,
  )

  <dialog.Dialog class="gazetteer" aria-label="Index of places" on.close={on.close()}>
    <header>
      <h2>"Index"</h2>
      <data_table.Search table={@table} label="Find a place"/>
      <button class="ghost icon" aria-label="Close the index" on.click={on.close()}>
        <Icon name={icons.x}/>
      </button>
    </header>
    <data_table.Table table={@table} label="Places" class="entries" cards={false}>
      view cell(entry, field) {
        match field {
          "name" => <button class="link" on.click={on.pick(entry.index)}>{entry.name}</button>
          else => "{@table.cell_text(entry, field)}"
        }
      }
    </data_table.Table>
  </dialog.Dialog>
}
